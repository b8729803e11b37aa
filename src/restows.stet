// Follows a plan through a rotation.
import ./containers { Container }
import ./rotation { Rotation }

pub data Call { port_code: Text, units_off: Int }
pub data Voyage { calls: List<Call>, units_staying: Int }

pub fn follow(containers: [Container], rotation: Rotation) -> Voyage {
  off_at = containers.map(container => rotation.first_call_at(container.discharge_port))
  var calls = List<Call>()
  for call, port_code in rotation.ports {
    calls.push(Call { port_code, units_off: off_at.count(off => off == call) })
  }

  Voyage { calls, units_staying: off_at.count(off => off is none) }
}
