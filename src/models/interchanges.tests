// A model of whole interchanges, sound or not. It's written from NOTES.md and README.md, and shares
// no code with the program.
import ../report { build }
import ../samples { drawn_marks }

table SizeType | code: Str | feet: Int? {
  dry_20       | "22G1"    | 20
  dry_40       | "42G1"    | 40
  high_40      | "45R1"    | 40
  dry_45       | "L5G1"    | 45
  dry_30       | "32G1"    | 30
  old_45       | "9500"    | 45
  dry_48       | "M5G1"    | 48
  dry_49       | "N5G1"    | 49
  dry_53       | "P5G1"    | 53
  dry_10       | "12G1"    | none
  flat_20      | "22P1"    | 20
  old_flat_40  | "4263"    | 40
  absent       | ""        | none
}

table Kind        | code: Str | shown: Str {
  container       | "CN"      | "CN"
  lower_container | "cn"      | "CN"
  blank           | ""        | "CN"
  breakbulk       | "BB"      | "BB"
  lower_breakbulk | "bb"      | "BB"
  trailer         | "Te"      | "TE"
}

// Each pair of these differs in row, in tier or in both. A slot's `code` is RRTT.
table Slot | code: Str {
  center   | "0002"
  hold     | "0102"
  deck     | "0182"
  high     | "0485"
}

type EndBay = Int where 1 <= it <= 999 and (it <= 5 or it >= 998)
type SmallBay = Int where 1 <= it <= 7
type Location = iso(EndBay, Slot) | six_digits(SmallBay, Slot) | unreadable | missing
data Unit { kind: Kind, size_type: SizeType, is_attached: Bool }
type Units = List<Unit> where it.size <= 2

// A LOC+147 and what follows it. `first` is an EQD, unless there's none.
data Group { location: Location, is_weighed: Bool, first: (Kind, SizeType)?, others: Units }
type Groups = List<Group> where it.size <= 8
type Messages = List<Groups> where 1 <= it.size <= 3

// What the report has to say about one EQD or EQA.
data Aboard {
  segment: Int,
  name: Text,
  unit: Unit,
  written: Text,
  place: (Int, Slot)?,
  tonnes: Int?,
}

fn Aboard.is_long(self) -> Bool { @unit.size_type.feet is some(feet) and feet >= 30 }

fn Aboard.is_misplaced(self) -> Bool {
  (bay, _) = @place else return false
  not @unit.is_attached and @unit.size_type.feet is not none and @is_long() == (bay % 2 == 1)
}

fn Aboard.spaces(self) -> List<Text> {
  (bay, slot) = @place else return []
  if @unit.is_attached { return [] }
  bays: List<Int> = if bay % 2 == 0 {
    [bay - 1, bay + 1]
  } else if @is_long() {
    [bay - 2, bay, bay + 2]
  } else {
    [bay]
  }

  bays.filter(each => 1 <= each <= 999).map(each => "{each.zero_pad(3)}{slot.code}")
}

fn Aboard.length(self) -> Text { "{@unit.size_type.feet.map(feet => "{feet}") else "?"} ft" }

fn Aboard.is_rack(self) -> Bool {
  @unit.kind.shown == "CN" and @unit.size_type is :flat_20 | :old_flat_40
}

fn Aboard.is_cargo(self) -> Bool { @unit.kind.shown == "BB" and @unit.size_type == :absent }

fn Aboard.length_warning(self) -> Text? {
  if @unit.size_type.feet is not none or @unit.is_attached or @is_cargo() { return none }
  code = @unit.size_type.code
  "warning: segment {@segment}: {@name} has size-type \"{code}\", whose length isn't known"
}

// How it's drawn in a space that holds these weights.
fn Aboard.mark(self, known: [Int]) -> Text {
  tonnes = if known.is_empty() { "--" } else if known.sum() > 99 { "++" } else { "{known.sum()}" }
  if @unit.size_type.feet is none or @is_misplaced() { return "?{tonnes}?" }
  if @is_long() { "<{tonnes}>" } else { "[{tonnes}]" }
}

// Its line in the list, with single spaces.
fn Aboard.row(self) -> Text {
  position = match @place {
    some((bay, slot)) => "{bay.zero_pad(3)}{slot.code}"
    none => if @written == "" { "-" } else { @written }
  }

  code = if @unit.size_type == :absent { "-" } else { @unit.size_type.code }
  weight = @tonnes.map(known => "{known},000") else "-"
  var notes = List<Text>()
  if @unit.kind.shown != "CN" { notes.push(" kind {@unit.kind.shown}") }
  if @unit.is_attached { notes.push(" attached") }
  if @place is none { notes.push(" NOT PLACED") }
  "{position} {@name} {code} {@length()} {weight} - -{notes.join(",")}"
}

// An interchange as it's being written, with the segment of each error so far other than a clash.
data Draft { segments: List<Text> = [], faults: List<Int> = [] }

fn Draft.add_message(edit self, groups: [Group]) -> List<Aboard> {
  start = @segments.size
  @segments.push("UNH+1+BAPLIE:D:95B:UN:SMDG22")

  // Equipment can only lack a position if it comes before the first one.
  var aboard = List<Aboard>()
  for index, group in groups.sorted_by(group => group.location != :missing) {
    aboard.append(@add_group(group, 10 + index))
  }

  @segments.push("UNT+{@segments.size - start + 1}+1")
  aboard
}

fn Draft.add_group(edit self, group: Group, group_tonnes: Int) -> List<Aboard> {
  (written, place): (Text, (Int, Slot)?) = match group.location {
    :iso(bay, slot) => ("{bay.zero_pad(3)}{slot.code}", (bay, slot))
    :six_digits(bay, slot) => ("0{bay}{slot.code}", (bay, slot))
    :unreadable => ("0000182", none)
    :missing => ("", none)
  }

  var units = copy group.others, tonnes: Int? = none
  if group.first is some((kind, size_type)) {
    units.insert(0, Unit { kind, size_type, is_attached: false })
  }

  if group.location != :missing {
    @segments.push("LOC+147+{written}::5")
    is_unsound = group.location is not :iso(_, _)
    for is_fault in [is_unsound, not group.is_weighed, units.all(unit => unit.is_attached)] {
      if is_fault { @faults.push(@segments.size) }
    }

    if group.is_weighed {
      @segments.push("MEA+WT++KGM:{group_tonnes}000")
      tonnes = group_tonnes
    }
  }

  var aboard = List<Aboard>()
  for unit in units {
    segment = @segments.size + 1
    tag = if unit.is_attached { "EQA" } else { "EQD" }
    @segments.push("{tag}+{unit.kind.code}+BOX?+{segment}?:?'??+{unit.size_type.code}")
    share = if unit.is_attached { none } else { tonnes.take() }
    name = "BOX+{segment}:'?"  // It has every delimiter in it.
    one = Aboard { segment, name, unit, written, place, tonnes: share }
    if group.location == :missing or one.is_misplaced() { @faults.push(segment) }
    aboard.push(one)
  }

  aboard
}

// Checks one message's part of a report, and returns the clash errors that it should have.
fn expect_plan(printed: Str, aboard: [Aboard]) -> List<Text> {
  rows = printed.lines().filter(line => line.contains("BOX+") and not line.contains(": segment "))
  expect rows.map(line => line.words().list().join(" ")).sorted()
    == aboard.map(one => one.row()).sorted()
  expect printed.contains("\n{aboard.size.with_noun("unit")} listed, ")
  expect printed.contains(" listed, {aboard.count(one => one.place is none)} not placed.")

  var marks = Map<Text, Text>(), clashes = List<Text>()
  for space in Set.of(aboard.flat_map(one => one.spaces())) {
    inside = aboard.filter(one => one.spaces().has(space))
    known = inside.filter_map(one => one.tonnes)
    racks = inside.filter(one => one.is_rack())
    if inside.size == 1 {
      marks[space] = inside[0].mark(known)
    } else if racks.size == 1 and inside.count(one => one.is_cargo()) == inside.size - 1 {
      marks[space] = racks[0].mark(known)
    } else {
      marks[space] = "XXXX"
      names = inside.map(one => "{one.name} ({one.length()} at {one.written})").join(" and ")
      clashes.push("error: segment {inside[1].segment}: clash in {space}: {names}")
    }
  }

  expect drawn_marks(printed) == marks
  clashes
}

fn expect_report(messages: [Groups]) {
  var draft = Draft { segments: ["UNB+UNOA:2+A+B+270106:0800+1"] }, plans = List<List<Aboard>>()
  for groups in messages { plans.push(draft.add_message(groups)) }
  report = build("{draft.segments.join("'")}'UNZ+{messages.size}+1'")

  parts = report.text.split_text("Message 1: ").list()[1..]
  expect parts.size == plans.size
  var clashes = List<Text>()
  for index, aboard in plans { clashes.append(expect_plan(parts[index], aboard)) }

  errors = report.text.lines().filter(line => line.starts_with("error: ")).map(line => copy line)
  expect errors.filter(line => line.contains(": clash in ")).sorted() == clashes.sorted()
  others = errors.filter(line => not line.contains(": clash in "))
  expect others.map(line => line.trim_prefix("error: segment ").cut(':').0.to_int())
    == draft.faults.map(segment => some(segment))

  expect report.text.lines().filter(line => line.contains(" whose length ")).map(line => copy line)
    == plans.flat_map(aboard => aboard.filter_map(one => one.length_warning()))

  count = clashes.size + draft.faults.size
  verdict = if count == 0 { "VALID" } else { "INVALID" }
  expect report.is_valid == (count == 0)
  expect report.text.lines().last() is some(last)
    and last.starts_with("{verdict}: {count.with_noun("error")}, ")
}

test "any messages, sound or not, are reported as the model says" (messages: Messages) {
  expect_report(messages)
}

// Racks and breakbulk seldom meet in those messages, so these are crowded into three bays.
table Sort     | kind: Kind       | size_type: SizeType {
  cargo        | :breakbulk       | :absent
  lower_cargo  | :lower_breakbulk | :absent
  short_rack   | :container       | :flat_20
  long_rack    | :blank           | :old_flat_40
  box          | :container       | :dry_20
  unsized_box  | :container       | :absent
  sized_cargo  | :breakbulk       | :flat_20
  flat_trailer | :trailer         | :flat_20
}

type CrowdedBay = Int where 1 <= it <= 3
data Stowed { sort: Sort, bay: CrowdedBay, is_weighed: Bool }
type Crowd = List<Stowed> where it.size <= 5

test "flat racks, breakbulk and their neighbors are reported as the model says" (crowd: Crowd) {
  groups = crowd.map(stowed => Group {
    location: :iso(stowed.bay, :deck),
    is_weighed: stowed.is_weighed,
    first: (stowed.sort.kind, stowed.sort.size_type),
    others: [],
  })

  expect_report([groups])
}
