// Lays out what comes off and what's restowed at each call, and what stays aboard after the last.
import ./containers { Container }
import ./display { or_dash }
import ./listing { list_order }
import ./restows
import ./rotation { Rotation }

pub fn lay_out(containers: [Container], rotation: Rotation) -> Text {
  voyage = restows.follow(containers, rotation)
  var lines = List<Text>()
  for call in voyage.calls {
    counts = "{call.units_off.with_noun("unit")} off, {call.restows.size.with_noun("restow")}"
    lines.push("{display.safe(call.port_code)}: {counts}")
    var moved = copy call.restows
    moved.sort_by_int(index => list_order(containers[index]))
    for index in moved { lines.push(restow_line(containers[index])) }
  }

  lines.push("Staying aboard: {voyage.staying.values().sum().with_noun("unit")}")
  for label, count in voyage.staying {
    lines.push("  {count.with_noun("unit")} for {display.safe(label)}")
  }

  lines.join("\n")
}

fn restow_line(container: Container) -> Text {
  cell = container.cell else panic("a restow has a position")
  line = "  {cell.code()} {container.name()} for {or_dash(container.discharge_port)}"
  display.safe_as_listed(line).trim_end()
}
