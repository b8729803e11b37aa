// EDIFACT syntax: splits bytes into segments, their elements and those elements' components.
import ./findings { Findings }

part proofs/edifact

pub data Segment {
  number: Int,                 // counts the input's segments from 1, leaving out UNA
  elements: List<List<Text>>,  // element 0 holds the tag
  follows_advice: Bool,        // there's a UNA just before it
}

// EDIFACT lets a sender leave off empty fields at the end, so a field that's absent is empty.
pub fn Segment.field(self, element: Size, component: Size = 0) -> Str {
  spec is_present = element < @elements.size and component < @elements[element].size
  claim if is_present { result == @elements[element][component] } else { result == "" }

  components = @elements.get(element) else return ""
  components.get(component) else ""
}

pub fn Segment.tag(self) -> Str {
  claim result == @field(0, 0)

  @field(0)
}

// Shows the segment to a person, with the usual delimiters and no release characters.
pub fn Segment.display(self) -> Text { @elements.map(components => components.join(":")).join("+") }

data Delimiters {
  component: u8 = ':',
  element: u8 = '+',
  release: u8? = '?',
  terminator: u8 = '\'',
}

const advice_size = 6  // The characters that follow "UNA"
const byte_order_mark: [u8; 3] = [0xEF, 0xBB, 0xBF]

// Reads the characters after "UNA". Returns none if they're cut short, use a delimiter twice, or
// are more likely to be words, as in D'UNA ROSSA with its apostrophe unescaped.
fn Delimiters.from_advice(advice: [u8]) -> Delimiters? {
  claim if is_plain_advice(advice) { result == advised(advice) }

  [component, element, _, release, _, terminator] = advice else return none
  chosen = [component, element, release, terminator]
  if Set.of(chosen).size < 4 or chosen.any(byte => byte.is_letter()) { return none }
  if [component, element, terminator].has(' ') { return none }
  Delimiters {
    component,
    element,
    release: if release == ' ' { none } else { release },
    terminator,
  }
}

fn Delimiters.is_special(self, byte: u8) -> Bool {
  byte == @component or byte == @element or byte == @terminator or @release == byte
}

// Senders wrap lines at any point, even just after a release character, so a break isn't data.
fn Delimiters.is_line_wrap(self, byte: u8) -> Bool {
  (byte == '\r' or byte == '\n') and not @is_special(byte)
}

// Blanks between segments aren't data. Skipping a release character would split what it escapes.
fn Delimiters.is_padding(self, byte: u8) -> Bool { byte.is_space() and @release != byte }

// Some characters, and how much of the input they took up along with any line wraps.
data Excerpt { characters: List<u8>, size: Size }

fn Delimiters.first_characters(self, input: [u8], count: Size) -> Excerpt {
  claim result.size <= input.size and result.characters.size <= count
  claim result.size == input.size or result.characters.size == count
  claim if is_plain(self) {
    result.characters + unwrapped(input[result.size..]) == unwrapped(input)
  }

  var characters = List<u8>(), size = 0
  while size < input.size and characters.size < count {
    if not @is_line_wrap(input[size]) { characters.push(input[size]) }
    size += 1
  }

  Excerpt { characters, size }
}

// If the input starts with a UNA service string advice, returns the characters after its tag.
fn Delimiters.leading_advice(self, input: [u8]) -> Excerpt? {
  spec text = unwrapped(input)
  claim if is_plain(self) {
    (result is not none) == (input.starts_with("U") and text.starts_with("UNA"))
  }

  claim if result is some(advice) { advice.size <= input.size }
  claim if is_plain(self)
      and text.size >= 9
      and is_plain_advice(text[3..9])
      and result is some(advice) {
    advice.characters == text[3..9] and unwrapped(input[advice.size..]) == text[9..]
  }

  // Without this, a run of line breaks would be searched again from each of its bytes.
  if not input.starts_with("U") { return none }
  tag = @first_characters(input, 3)
  if tag.characters != "UNA".bytes { return none }

  // A line break among the six may be a wrap or a new delimiter. If it's a delimiter, then skipping
  // it runs into the next segment's tag, or the blanks before that.
  rest = input[tag.size..]
  unwrapped = Delimiters {}.first_characters(rest, advice_size)
  if unwrapped.characters is [_, _, _, _, _, last]
      and not last.is_letter()
      and not last.is_space() {
    return Excerpt { characters: unwrapped.characters, size: tag.size + unwrapped.size }
  }

  characters = rest.first_items(advice_size)
  Excerpt { characters, size: tag.size + characters.size }
}

// The segments so far, and the finished parts of the segment, element and field being read.
type Splitter {
  delimiters: Delimiters = Delimiters {},
  segments: List<Segment> = [],
  elements: List<List<Text>> = [],
  components: List<Text> = [],
  field: List<u8> = [],
  is_released: Bool = false,
  follows_advice: Bool = false,
}

fn Splitter.feed(edit self, byte: u8) {
  // With any delimiters, a release character makes the next byte part of the field.
  spec is_wrap = byte is '\r' | '\n' and not is_delimiter(byte, old @delimiters)
  claim if is_wrap { identical(self, old self) }
  claim if not old @is_released and old @delimiters.release == byte {
    identical(self, Splitter { ..old self, is_released: true })
  }

  claim if not is_wrap and (old @is_released or not is_delimiter(byte, old @delimiters)) {
    @field == old @field + [byte]
      and identical(self, Splitter { ..old self, field: @field, is_released: false })
  }

  claim is_wrap or @state() == (old self).state().fed(byte)

  if @delimiters.is_line_wrap(byte) { return }

  if @is_released or not @delimiters.is_special(byte) {
    @field.push(byte)
    @is_released = false
  } else if @delimiters.release == byte {
    @is_released = true
  } else if byte == @delimiters.component {
    @end_component()
  } else if byte == @delimiters.element {
    @end_element()
  } else {
    @end_segment()
  }
}

fn Splitter.end_component(edit self) {
  @components.push(decode(@field))
  @field.clear()
}

fn Splitter.end_element(edit self) {
  @end_component()
  @elements.push(replace(edit @components, []))
}

fn Splitter.end_segment(edit self) {
  @end_element()
  elements = replace(edit @elements, [])
  segment = Segment { number: @segments.size + 1, elements, follows_advice: @follows_advice }
  @follows_advice = false

  // A UNA only holds for its own interchange.
  if segment.tag() == "UNZ" { @delimiters = Delimiters {} }
  @segments.push(segment)
}

fn Splitter.is_between_segments(self) -> Bool {
  @elements.is_empty() and @components.is_empty() and @field.is_empty() and not @is_released
}

// Text that isn't UTF-8 is taken as Latin-1, which is EDIFACT's character set UNOC.
fn decode(bytes: [u8]) -> Text {
  claim result == decoded(bytes)

  text = bytes.utf8() else return Text.from_latin1(bytes)
  text
}

// A last segment with no terminator is reported and kept, since it may name a container.
pub fn split(input: [u8], edit findings: Findings) -> List<Segment> {
  // Every field reads back as it was sent, whatever delimiters were escaped in it.
  claim every parts: List<Part> {
    if is_sent(input, parts) {
      result.map(segment => segment.elements) == segments_in(parts)
    }
  } by {
    parts_are_read(parts, State {})
  }

  var splitter = Splitter {}
  var at = if input.starts_with(byte_order_mark) { byte_order_mark.size } else { 0 }
  spec outcome = read(unwrapped(unmarked(input)), State {})
  while at < input.size {
    invariant outcome is none
      or is_plain(splitter.delimiters) and read(unwrapped(input[at..]), splitter.state()) == outcome

    if splitter.is_between_segments()
        and splitter.delimiters.leading_advice(input[at..]) is some(advice) {
      if Delimiters.from_advice(advice.characters) is some(delimiters) {
        if splitter.follows_advice { findings.error(none, "a UNA is followed by another UNA") }
        splitter.delimiters = delimiters
        splitter.follows_advice = true
        at += advice.size
        continue
      }

      // It's read as an ordinary segment, since its six characters may run into the next one.
      findings.error(splitter.segments.size + 1, "UNA doesn't give four usable delimiters")
    }

    is_padding = splitter.is_between_segments() and splitter.delimiters.is_padding(input[at])
    if not is_padding { splitter.feed(input[at]) }
    at += 1
  }

  if not splitter.is_between_segments() {
    ending = if splitter.is_released { "on a release character" } else { "without a terminator" }
    splitter.end_segment()
    findings.error(splitter.segments.size, "the input ends {ending}")
  }

  // The envelope checks only see a UNA through the segment after it.
  if splitter.follows_advice { findings.error(none, "the input ends just after UNA") }

  splitter.segments
}

// The rest of this file says how a sender writes EDIFACT, for the claim on `split`.
pub type Part = advice(List<u8>) | blank(u8) | segment(List<List<List<u8>>>)

// The input is these parts, with line breaks anywhere and perhaps a byte-order mark first.
pub spec fn is_sent(input: [u8], parts: [Part]) -> Bool {
  are_well_formed(parts, usual) and unwrapped(unmarked(input)) == written(parts, usual)
}

// The fields that were sent, by segment and element.
pub spec fn segments_in(parts: [Part]) -> [[[[u8]]]] {
  parts.flat_map(sent => if sent is :segment(elements) { [decoded_segment(elements)] } else { [] })
}

// An example, which shows that `is_sent` can be true of escaped text.
pub proof fn an_escaped_plus_is_sent(parts: [Part]) {
  require parts == [:segment([[['A']], [['+'], ['B']]])]
  claim is_sent("A+?\n+:B'", parts)
}

const usual = Delimiters { component: ':', element: '+', release: '?', terminator: '\'' }

spec fn unmarked(input: [u8]) -> [u8] {
  if input.starts_with([0xEF, 0xBB, 0xBF]) { input[3..] } else { input }
}

spec fn unwrapped(input: [u8]) -> [u8] { input.filter(byte => byte != '\r' and byte != '\n') }

spec fn written(parts: [Part], delimiters: Delimiters) -> [u8] {
  first = parts.first() else return []
  match first {
    :advice(characters) => "UNA".bytes + characters + written(parts[1..], advised(characters))
    :blank(byte) => [byte] + written(parts[1..], delimiters)
    :segment(elements) => written_segment(elements, delimiters)
      + written(parts[1..], delimiters_after(decoded_segment(elements), delimiters))
  }
}

// A UNA is for one interchange, so whoever writes the next begins with the usual delimiters.
spec fn delimiters_after(segment: [[[u8]]], delimiters: Delimiters) -> Delimiters {
  if segment.size > 0 and segment[0].size > 0 and segment[0][0] == "UNZ" {
    usual
  } else {
    delimiters
  }
}

spec fn written_segment(elements: [[[u8]]], delimiters: Delimiters) -> [u8] {
  claim result.size > 0 and result[result.size - 1] == delimiters.terminator

  first = written_element(elements.first() else [], delimiters)
  if elements.size <= 1 { return first + [delimiters.terminator] }
  first + [delimiters.element] + written_segment(elements[1..], delimiters)
}

spec fn written_element(fields: [[u8]], delimiters: Delimiters) -> [u8] {
  first = escaped(fields.first() else [], delimiters)
  if fields.size <= 1 { return first }
  first + [delimiters.component] + written_element(fields[1..], delimiters)
}

spec fn escaped(field: [u8], delimiters: Delimiters) -> [u8] {
  release = delimiters.release else return field
  field.flat_map(byte => if is_delimiter(byte, delimiters) { [release, byte] } else { [byte] })
}

spec fn is_delimiter(byte: u8, delimiters: Delimiters) -> Bool {
  byte == delimiters.component
    or byte == delimiters.element
    or byte == delimiters.terminator
    or delimiters.release == byte
}

spec fn are_well_formed(parts: [Part], delimiters: Delimiters) -> Bool {
  first = parts.first() else return true
  match first {
    :advice(characters) =>
      is_plain_advice(characters) and are_well_formed(parts[1..], advised(characters))
    :blank(byte) => byte.is_space() and are_well_formed(parts[1..], delimiters)
    :segment(elements) => elements.size > 0
      and elements.all(fields => fields.size > 0)
      and can_start_segment(written_segment(elements, delimiters))
      and are_well_formed(parts[1..], delimiters_after(decoded_segment(elements), delimiters))
  }
}

spec fn can_start_segment(bytes: [u8]) -> Bool {
  bytes.size > 0 and not bytes[0].is_space() and not bytes.starts_with("UNA")
}

spec fn advised(characters: [u8]) -> Delimiters {
  if characters.size != 6 { return usual }
  Delimiters {
    component: characters[0],
    element: characters[1],
    release: characters[3],
    terminator: characters[5],
  }
}

spec fn is_plain_advice(characters: [u8]) -> Bool {
  characters.size == 6 and is_plain(advised(characters))
}

// There are four different delimiters, and none is a letter, a blank or a line break.
spec fn is_plain(delimiters: Delimiters) -> Bool {
  release = delimiters.release else return false
  all = [delimiters.component, delimiters.element, release, delimiters.terminator]
  every i in 0..4 {
    not all[i].is_letter() and not all[i].is_space() and every j in 0..i { all[j] != all[i] }
  }
}

spec fn decoded_segment(elements: [[[u8]]]) -> [[[u8]]] {
  elements.map(fields => fields.map(field => decoded(field)))
}

spec fn decoded(field: [u8]) -> [u8] {
  if is_utf8(field) { field } else { field.flat_map(byte => utf8_of(byte)) }
}
