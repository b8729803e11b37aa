// EDIFACT syntax: splits bytes into segments, their elements and those elements' components.
import ./findings { Findings }

// `number` counts the input's segments from 1, leaving out UNA. Element 0 holds the tag.
pub data Segment { number: Int, elements: List<List<Text>> }

// EDIFACT lets a sender leave off empty fields at the end, so a field that's absent is empty.
pub fn Segment.field(self, element: Size, component: Size = 0) -> Str {
  spec is_present = element < @elements.size and component < @elements[element].size
  claim if is_present { result == @elements[element][component] } else { result == "" }

  components = @elements.get(element) else return ""
  components.get(component) else ""
}

pub fn Segment.tag(self) -> Str {
  claim result == @field(0, 0)

  @field(0)
}

// Shows the segment to a person, with the usual delimiters and no release characters.
pub fn Segment.display(self) -> Text { @elements.map(components => components.join(":")).join("+") }

data Delimiters {
  component: u8 = ':',
  element: u8 = '+',
  release: u8? = '?',
  terminator: u8 = '\'',
}

const advice_size = 6  // The characters that follow "UNA"
const byte_order_mark: [u8; 3] = [0xEF, 0xBB, 0xBF]

// Reads the characters after "UNA". Returns none if they're cut short or use a delimiter twice.
fn Delimiters.from_advice(advice: [u8]) -> Delimiters? {
  [component, element, _, release, _, terminator] = advice else return none
  if Set.of([component, element, release, terminator]).size < 4 { return none }
  Delimiters {
    component,
    element,
    release: if release == ' ' { none } else { release },
    terminator,
  }
}

fn Delimiters.is_special(self, byte: u8) -> Bool {
  byte == @component or byte == @element or byte == @terminator or @release == byte
}

// Senders wrap lines at any point, even just after a release character, so a break isn't data.
fn Delimiters.is_line_wrap(self, byte: u8) -> Bool {
  (byte == '\r' or byte == '\n') and not @is_special(byte)
}

// Blanks between segments aren't data. Skipping a release character would split what it escapes.
fn Delimiters.is_padding(self, byte: u8) -> Bool { byte.is_space() and @release != byte }

// Some characters, and how much of the input they took up along with any line wraps.
data Excerpt { characters: List<u8>, size: Size }

fn Delimiters.first_characters(self, input: [u8], count: Size) -> Excerpt {
  var characters = List<u8>(), size = 0
  while size < input.size and characters.size < count {
    if not @is_line_wrap(input[size]) { characters.push(input[size]) }
    size += 1
  }

  Excerpt { characters, size }
}

// If the input starts with a UNA service string advice, returns the characters after its tag.
fn Delimiters.leading_advice(self, input: [u8]) -> Excerpt? {
  // Without this, a run of line breaks would be searched again from each of its bytes.
  if not input.starts_with("U") { return none }
  tag = @first_characters(input, 3)
  if tag.characters != "UNA".bytes { return none }

  // A line break among the six may be a wrap or a new delimiter. If it's a delimiter, then skipping
  // it runs into the next segment's tag, or the blanks before that.
  rest = input[tag.size..]
  unwrapped = Delimiters {}.first_characters(rest, advice_size)
  if unwrapped.characters is [_, _, _, _, _, last]
      and not last.is_letter()
      and not last.is_space() {
    return Excerpt { characters: unwrapped.characters, size: tag.size + unwrapped.size }
  }

  characters = rest.first_items(advice_size)
  Excerpt { characters, size: tag.size + characters.size }
}

// The segments so far, and the finished parts of the segment, element and field being read.
type Splitter {
  delimiters: Delimiters = Delimiters {},
  segments: List<Segment> = [],
  elements: List<List<Text>> = [],
  components: List<Text> = [],
  field: List<u8> = [],
  is_released: Bool = false,
}

fn Splitter.feed(edit self, byte: u8) {
  if @delimiters.is_line_wrap(byte) { return }

  if @is_released or not @delimiters.is_special(byte) {
    @field.push(byte)
    @is_released = false
  } else if @delimiters.release == byte {
    @is_released = true
  } else if byte == @delimiters.component {
    @end_component()
  } else if byte == @delimiters.element {
    @end_element()
  } else {
    @end_segment()
  }
}

fn Splitter.end_component(edit self) {
  @components.push(decode(@field))
  @field.clear()
}

fn Splitter.end_element(edit self) {
  @end_component()
  @elements.push(replace(edit @components, []))
}

fn Splitter.end_segment(edit self) {
  @end_element()
  elements = replace(edit @elements, [])
  @segments.push(Segment { number: @segments.size + 1, elements })
}

fn Splitter.is_between_segments(self) -> Bool {
  @elements.is_empty() and @components.is_empty() and @field.is_empty() and not @is_released
}

// Text that isn't UTF-8 is taken as Latin-1, which is EDIFACT's character set UNOC.
fn decode(bytes: [u8]) -> Text {
  text = bytes.utf8() else return Text.from_latin1(bytes)
  text
}

// A last segment with no terminator is reported and kept, since it may name a container.
pub fn split(input: [u8], edit findings: Findings) -> List<Segment> {
  var splitter = Splitter {}, segments_before_advice: Size? = none
  var at = if input.starts_with(byte_order_mark) { byte_order_mark.size } else { 0 }
  while at < input.size {
    if splitter.is_between_segments()
        and splitter.delimiters.leading_advice(input[at..]) is some(advice) {
      match Delimiters.from_advice(advice.characters) {
        some(delimiters) => {
          splitter.delimiters = delimiters
          segments_before_advice = splitter.segments.size
        }
        none => findings.error(none, "UNA doesn't give four different delimiters, and is ignored")
      }

      at += advice.size
    } else {
      is_padding = splitter.is_between_segments() and splitter.delimiters.is_padding(input[at])
      if not is_padding { splitter.feed(input[at]) }
      at += 1
    }
  }

  if not splitter.is_between_segments() {
    ending = if splitter.is_released { "on a release character" } else { "without a terminator" }
    splitter.end_segment()
    findings.error(splitter.segments.size, "the input ends {ending}")
  }

  // The envelope checks never see UNA, so they can't tell that another interchange had begun.
  if segments_before_advice == splitter.segments.size {
    findings.error(none, "the input ends just after UNA")
  }

  splitter.segments
}

// Feeds any text to a splitter as a sender would write it, with each special character released.
// This is here for its claims: all of the text joins the current field, and nothing is split.
fn Splitter.feed_escaped(edit self, text: [u8]) {
  require not @is_released
  require text.all(byte => byte != '\r' and byte != '\n')
  claim @field == old @field + text
  claim identical(self, Splitter { ..old self, field: @field })

  for byte in text {
    invariant identical(self, Splitter { ..old self, field: @field })

    if @delimiters.is_special(byte) {
      @feed(@delimiters.release else panic("escaping needs a release character"))
    }

    @feed(byte)
  }
}
