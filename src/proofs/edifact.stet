// Why `split` reads back what was sent. Its loop follows `read`, which sees no line breaks, and
// `read` undoes `written`.
part of edifact

// A Splitter, without the limits on its lists.
spec data State {
  delimiters: Delimiters = Delimiters {},
  segments: [[[[u8]]]] = [],
  elements: [[[u8]]] = [],
  components: [[u8]] = [],
  field: [u8] = [],
  is_released: Bool = false,
}

spec fn Splitter.state(self) -> State {
  State {
    delimiters: @delimiters,
    segments: @segments.map(segment => segment.elements),
    elements: @elements,
    components: @components,
    field: @field,
    is_released: @is_released,
  }
}

spec fn State.is_between_segments(self) -> Bool {
  @elements.is_empty() and @components.is_empty() and @field.is_empty() and not @is_released
}

spec fn State.fed(self, byte: u8) -> State {
  if @is_released or not is_delimiter(byte, @delimiters) {
    return State { ..self, field: @field + [byte], is_released: false }
  }

  if @delimiters.release == byte { return State { ..self, is_released: true } }
  components = @components + [decoded(@field)]
  if byte == @delimiters.component { return State { ..self, components, field: [] } }
  elements = @elements + [components]
  if byte == @delimiters.element { return State { ..self, elements, components: [], field: [] } }
  State { delimiters: delimiters_after(elements, @delimiters), segments: @segments + [elements] }
}

// Returns none at a UNA that the claim on `split` doesn't cover.
spec fn read(bytes: [u8], state: State) -> State? {
  decreases bytes.size

  if bytes.is_empty() { return state }
  if state.is_between_segments() and bytes.starts_with("UNA") {
    if bytes.size < 9 or not is_plain_advice(bytes[3..9]) { return none }
    return read(bytes[9..], State { ..state, delimiters: advised(bytes[3..9]) })
  }

  is_padding = state.is_between_segments() and bytes[0].is_space()
  read(bytes[1..], if is_padding { state } else { state.fed(bytes[0]) })
}

proof fn field_is_read(field: [u8], rest: [u8], state: State) {
  decreases field.size
  require is_plain(state.delimiters), not state.is_released
  require not state.is_between_segments()
    or can_start_segment(escaped(field, state.delimiters) + rest)
  claim read(escaped(field, state.delimiters) + rest, state)
    == read(rest, State { ..state, field: state.field + field })

  if field.size > 0 {
    next = State { ..state, field: state.field + [field[0]] }
    field_is_read(field[1..], rest, next)
  }
}

// This stops inside the last field, since what follows decides how that ends.
proof fn element_is_read(fields: [[u8]], rest: [u8], state: State) {
  decreases fields.size
  require is_plain(state.delimiters), not state.is_released, state.field.is_empty(), fields.size > 0
  require not state.is_between_segments()
    or can_start_segment(written_element(fields, state.delimiters) + rest)
  claim read(written_element(fields, state.delimiters) + rest, state) == read(rest, State {
    ..state,
    components: state.components + fields[..fields.size - 1].map(field => decoded(field)),
    field: fields[fields.size - 1],
  })

  if fields.size == 1 {
    field_is_read(fields[0], rest, state)
  } else {
    tail = written_element(fields[1..], state.delimiters) + rest
    field_is_read(fields[0], [state.delimiters.component] + tail, state)
    next = State { ..state, components: state.components + [decoded(fields[0])] }
    prove read(written_element(fields, state.delimiters) + rest, state) == read(tail, next)
    element_is_read(fields[1..], rest, next)
  }
}

proof fn segment_is_read(elements: [[[u8]]], rest: [u8], state: State) {
  decreases elements.size
  require is_plain(state.delimiters),
    not state.is_released,
    state.field.is_empty(),
    state.components.is_empty()
  require elements.size > 0, every fields in elements { fields.size > 0 }
  require not state.is_between_segments()
    or can_start_segment(written_segment(elements, state.delimiters) + rest)
  claim read(written_segment(elements, state.delimiters) + rest, state) == read(rest, State {
    delimiters: delimiters_after(state.elements + decoded_segment(elements), state.delimiters),
    segments: state.segments + [state.elements + decoded_segment(elements)],
  })

  fields = elements[0]
  prove fields[..fields.size - 1].map(field => decoded(field)) + [decoded(fields[fields.size - 1])]
    == fields.map(field => decoded(field))
  if elements.size == 1 {
    element_is_read(fields, [state.delimiters.terminator] + rest, state)
  } else {
    tail = written_segment(elements[1..], state.delimiters) + rest
    element_is_read(fields, [state.delimiters.element] + tail, state)
    next = State { ..state, elements: state.elements + [fields.map(field => decoded(field))] }
    prove read(written_segment(elements, state.delimiters) + rest, state) == read(tail, next)
    segment_is_read(elements[1..], rest, next)
  }
}

proof fn parts_are_read(parts: [Part], state: State) {
  decreases parts.size
  require is_plain(state.delimiters),
    state.is_between_segments(),
    are_well_formed(parts, state.delimiters)
  claim read(written(parts, state.delimiters), state) is some(last)
    and last.is_between_segments()
    and last.segments == state.segments + segments_in(parts)

  if parts.size > 0 {
    match parts[0] {
      :advice(characters) => {
        bytes = written(parts, state.delimiters)
        prove bytes.starts_with("UNA")
          and bytes[3..9] == characters
          and bytes[9..] == written(parts[1..], advised(characters))
        parts_are_read(parts[1..], State { ..state, delimiters: advised(characters) })
      }
      :blank(_) => parts_are_read(parts[1..], state)
      :segment(elements) => {
        own = written_segment(elements, state.delimiters)
        delimiters = delimiters_after(decoded_segment(elements), state.delimiters)
        rest = written(parts[1..], delimiters)
        prove can_start_segment(own + rest)
        segment_is_read(elements, rest, state)
        parts_are_read(parts[1..], State {
          delimiters,
          segments: state.segments + [decoded_segment(elements)],
        })
      }
    }
  }
}
