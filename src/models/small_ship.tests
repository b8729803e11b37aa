// A model of one sound message of twenty- and forty-footers. It shares no code with the program.
import ../report { build }
import ../samples { Stowed, drawn_marks, message, stow }

// A ship this small makes containers meet often. Odd bays get twenty-footers, and even ones
// forties.
type SmallBay = Int where 1 <= it <= 7
type SmallRow = Int where 0 <= it <= 2
data Placed { bay: SmallBay, row: SmallRow, is_on_deck: Bool }
type Load = List<Placed> where it.size <= 12

fn Placed.tier(self) -> Str {
  if @is_on_deck { "82" } else { "02" }
}

fn Placed.position(self) -> Text { "00{@bay}0{@row}{@tier()}" }

fn Placed.spaces(self) -> List<Text> {
  bays: List<Int> = if @bay % 2 == 0 { [@bay - 1, @bay + 1] } else { [@bay] }
  bays.map(bay => "00{bay}0{@row}{@tier()}")
}

// Each container's number has every delimiter in it.
fn name(index: Int) -> Text { "BOX+{index}:'?" }

fn Placed.stowed(self, index: Int) -> Stowed {
  size_type = if @bay % 2 == 0 { "42G1" } else { "22G1" }
  stow(@position(), "", "CN+BOX?+{index}?:?'??+{size_type}", weight: "{10 + index}000")
}

test "the list, the diagrams and the clashes match a plain model" (load: Load) {
  report = build(message(List.filled_by(load.size, index => load[index].stowed(index))))
  lines = report.text.lines()
  clashes = lines.filter(line => line.contains(": clash in "))
  var marks = Map<Text, Text>()
  for index, placed in load {
    expect lines.count(line => line.starts_with("{placed.position()}   {name(index)}")) == 1

    own_mark = if placed.bay % 2 == 0 { "<{10 + index}>" } else { "[{10 + index}]" }
    for space in placed.spaces() {
      marks[space] = if marks.has(space) { "XXXX" } else { own_mark }
    }

    for earlier, other in load[..index] {
      expect clashes.any(line => line.contains(name(index)) and line.contains(name(earlier)))
        == placed.spaces().any(space => other.spaces().has(space))
    }
  }

  expect drawn_marks(report.text) == marks
  expect report.is_valid == not marks.values().has("XXXX")
}
