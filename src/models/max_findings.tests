// A model of --max-findings, which edits the text that's printed without it. It shares no code with
// the program.
import ../report { Extras }
import ../rotation { Rotation }
import ./loads { message_for, random_load }

fn shorten(whole: Str, limit: Size) -> Text {
  lines = whole.lines()
  places = List.filled_by(lines.size, at => at)
  errors = places.filter(at => lines[at].starts_with("error: "))
  warnings = places.filter(at => lines[at].starts_with("warning: "))
  ranked = errors + warnings
  dropped = ranked[min(limit, ranked.size)..].filter(at => not lines[at].contains(": clash in "))

  var text = ""
  for at, line in lines {
    if at == lines.size - 1 and not dropped.is_empty() {
      text += "Not shown: {dropped.count(each => errors.has(each)).with_noun("error")}, "
      text += "{dropped.count(each => warnings.has(each)).with_noun("warning")}\n"
    }

    if not dropped.has(at) { text += "{line}\n" }
  }

  text
}

// The second message may be cut short, which gives findings about the input as a whole.
test "any limit shortens the report on two messages as the model says" (seed: u32, cut: u8) {
  second = message_for(random_load(Int(seed) + 1))
  input = message_for(random_load(seed)) + second.first_bytes(Int(cut) * 8)
  for extras in [Extras {}, Extras { stacks: true }, Extras { rotation: Rotation.parse("SGSIN") }] {
    whole = report.build(input, extras)
    count = whole.text.count("\nerror: ") + whole.text.count("\nwarning: ")
    errors = whole.text.count("\nerror: ")
    for limit in [0, 1, errors / 2, errors, errors + 1, max(count - 1, 0), count, 1_000_000] {
      expect report.build(input, Extras { ..extras, max_findings: limit })
        == report.Report { ..whole, text: shorten(whole.text, limit) }
    }
  }
}
