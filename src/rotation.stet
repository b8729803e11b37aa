// The ports that the ship calls at, and which call each unit comes off at.
import ./codes { as_port_code }
import ./containers { Container }
import ./display { or_dash }

// The ports are in calling order, in capitals and without spaces. One may be called at twice.
pub type Rotation { pub readonly ports: List<Text> }

// Reads a list such as GBFXT,SGSIN. Returns none if a port is empty.
pub fn Rotation.parse(text: Str) -> Rotation? {
  ports = text.split(',').map(written => as_port_code(written))
  if ports.any(code => code.is_blank()) { none } else { Rotation { ports } }
}

// Calls count from 0. No port is blank, so a missing one is never called at.
pub fn Rotation.first_call_at(self, written: Str) -> Size? {
  claim (result is none) == not @ports.has(as_port_code(written))
  claim if result is some(call) {
    @ports.get(call) == as_port_code(written) and not @ports[..call].has(as_port_code(written))
  }

  @ports.find(as_port_code(written))
}

// Counts the units that no call takes off, by their ports, in the order that those first appear.
pub fn Rotation.staying_by_port(self, containers: [Container]) -> Map<Text, Int> {
  claim result.values().sum()
    == containers.count(container => @first_call_at(container.discharge_port) is none)
  claim every label: Text {
    (result.get(label) else 0) == @staying_for(label, containers)
  }

  var counts = Map<Text, Int>()
  for at, container in containers {
    invariant every label: Text {
      (counts.get(label) else 0) == @staying_for(label, containers[..at])
    }

    invariant counts.values().sum()
      == containers[..at].count(done => @first_call_at(done.discharge_port) is none)

    if @first_call_at(container.discharge_port) is none {
      counts.get_or_insert(port_label(container.discharge_port), 0) += 1
    }
  }

  counts
}

spec fn Rotation.staying_for(self, label: Text, containers: [Container]) -> Int {
  containers.count(
    container => @first_call_at(container.discharge_port) is none
      and port_label(container.discharge_port) == label
  )
}

fn port_label(written: Str) -> Text { or_dash(as_port_code(written)) }
