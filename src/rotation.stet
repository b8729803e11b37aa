// The ports that the ship calls at, and which call each unit comes off at.
import unicode

// The ports are in calling order, in capitals and without spaces. One may be called at twice.
pub type Rotation { pub readonly ports: List<Text> }

// Reads a list such as GBFXT,SGSIN. Returns none if a port is empty.
pub fn Rotation.parse(text: Str) -> Rotation? {
  ports = text.split(',').map(written => port_code(written))
  if ports.any(code => code.is_blank()) { none } else { Rotation { ports } }
}

// Calls count from 0. No port is blank, so a missing one is never called at.
pub fn Rotation.first_call_at(self, written: Str) -> Size? {
  claim (result is none) == not @ports.has(port_code(written))
  claim if result is some(call) {
    @ports.get(call) == port_code(written) and not @ports[..call].has(port_code(written))
  }

  @ports.find(port_code(written))
}

fn port_code(written: Str) -> Text { unicode.upper(written.replace(" ", "")) }
