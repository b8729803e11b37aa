// A container as the message describes it, and the checks on that description.
import ./cells { Cell, Length }
import ./codes { as_code, breakbulk_kind, container_kind }
import ./findings { Findings }

const min_likely_kilograms = 1000
const max_likely_kilograms = 60_000

// Any piece of equipment: there's one for each EQD or EQA segment, whatever is wrong with it.
pub data Container {
  segment: Int,
  number: Text,
  kind: Text = container_kind,
  is_attached: Bool = false,  // from EQA, as for a flat rack that's bundled on another
  size_type: Text = "",
  position: Text = "",  // as it was written
  cell: Cell? = none,   // none if the position is missing or can't be read
  kilograms: Int? = none,
  load_port: Text = "",
  discharge_port: Text = "",
}

pub fn Container.length(self) -> Length {
  // The claims about clashes rely on this.
  claim result.is_long == cells.is_long_type(@size_type)

  Length.from_size_type(@size_type)
}

// It's a shipping container, and not breakbulk, a chassis or other equipment.
pub fn Container.is_container(self) -> Bool { @kind == container_kind }

// Cargo that has no box of its own.
pub fn Container.is_breakbulk(self) -> Bool { @kind == breakbulk_kind and @size_type.is_blank() }

// The third character of a size-type is the type. 6 is the old code for P, a platform.
pub fn Container.is_flat_rack(self) -> Bool {
  @is_container() and @size_type.char_list().get(2) is some('P' | '6')
}

pub spec fn name_for(number: Text, segment: Int) -> [u8] {
  if number.is_blank() {
    "(unnumbered, segment ".bytes + signed_decimal(segment) + ")".bytes
  } else {
    number.bytes
  }
}

pub fn Container.name(self) -> Text {
  claim result == name_for(@number, @segment)

  if @number.is_blank() { "(unnumbered, segment {@segment})" } else { @number }
}

pub fn check(containers: [Container], edit findings: Findings) {
  claim findings.extends(old findings)

  var first_segments = Map<Text, Int>()
  for container in containers {
    if not container.is_attached { container.check_length(edit findings) }
    container.check_weight(edit findings)

    // Other equipment has free-form references, and breakbulk repeats its own in each cell it
    // takes.
    if not container.is_container() { continue }

    (segment, number) = (container.segment, as_code(container.number))
    if number.is_blank() {
      findings.warning(segment, "the container has no number")
      continue
    }

    if number_fault(number) is some(fault) {
      findings.warning(segment, "{container.name()} {fault}")
    }

    if first_segments.get(number) is some(first) {
      findings.error(segment, "{container.name()} is already in the plan, at segment {first}")
    } else {
      first_segments[number] = segment
    }
  }
}

fn Container.check_length(self, edit findings: Findings) {
  length = @length()
  if length == :unknown and not @is_breakbulk() {
    findings.warning(@segment, "{@name()} has size-type \"{@size_type}\", whose length isn't known")
  }

  if @cell is some(cell) and length.is_wrong_for(cell.bay) {
    needed = if length.is_long { "even" } else { "odd" }
    findings.error(
      @segment,
      "{@name()} is {length.label} and needs an {needed} bay, but is at {cell.code()}",
    )
  }
}

fn Container.check_weight(self, edit findings: Findings) {
  kilograms = @kilograms else return
  if @is_container() and not (min_likely_kilograms <= kilograms <= max_likely_kilograms) {
    findings.warning(
      @segment,
      "{@name()} weighs {kilograms.with_commas()} kg, which is unlikely for a container",
    )
  }
}

// ISO 6346 has four letters, six digits and a check digit. Shippers' own containers often break
// that rule, so a fault is only a warning.
fn number_fault(number: [u8]) -> Text? {
  is_well_formed = number.size == 11
    and number[..4].all(byte => byte is 'A'..='Z')
    and number[4..].all(byte => byte.is_digit())
  if not is_well_formed { return "isn't four letters and seven digits" }

  var sum = 0
  for at, byte in number[..10] { sum += check_value(byte) << at }
  digit = sum % 11 % 10
  if check_value(number[10]) == digit { none } else { "should have the check digit {digit}" }
}

// Letters count up from 10, skipping the multiples of 11.
fn check_value(byte: u8) -> Int {
  "0123456789A_BCDEFGHIJK_LMNOPQRSTU_VWXYZ".find(byte) else panic("it's a digit or a capital")
}
