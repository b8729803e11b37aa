import ./report { Extras }
import ./rotation { Rotation }
import ./samples { message_for, random_load }

// These are in the order in which they were found, which isn't the order of the input.
const found = Findings {
  all: [
    Finding { severity: :error, segment: none, message: "last" },
    Finding { severity: :warning, segment: 4, message: "light" },
    Finding { severity: :error, segment: 4, message: "twice" },
    Finding { severity: :error, segment: 4, message: "tied" },
    Finding { severity: :warning, segment: 1, message: "old" },
    Finding { severity: :error, segment: 2, message: "first" },
  ],
}

fn messages(findings: Findings) -> Text { findings.all.map(finding => finding.message).join(" ") }

test "errors are chosen before warnings, each in the order of the input" {
  (limit, shown, hidden) = each(
    (0, "", "old first light twice tied last"),
    (1, "first", "old light twice tied last"),
    (2, "first twice", "old light tied last"),
    (4, "first twice tied last", "old light"),
    (5, "old first twice tied last", "light"),
    (6, "old first light twice tied last", ""),
    (7, "old first light twice tied last", ""),
  )
  choice = found.choose(limit)
  expect messages(choice.shown) == shown and messages(choice.hidden) == hidden
}

test "a clash is one of those chosen if its turn comes, and is otherwise shown as well" {
  clash = Finding { severity: :error, segment: 3, message: "clash", is_clash: true }
  (limit, shown) = each(
    (0, "clash"),
    (1, "first clash"),
    (2, "first clash"),
    (3, "first clash twice"),
    (6, "old first clash twice tied last"),
  )
  expect messages(Findings { all: found.all + [clash] }.choose(limit).shown) == shown
}

// A plain model of --max-findings, which edits the text that's printed without it.
fn shorten(whole: Str, limit: Size) -> Text {
  lines = whole.lines()
  places = List.filled_by(lines.size, at => at)
  errors = places.filter(at => lines[at].starts_with("error: "))
  warnings = places.filter(at => lines[at].starts_with("warning: "))
  ranked = errors + warnings
  dropped = ranked[min(limit, ranked.size)..].filter(at => not lines[at].contains(": clash in "))

  var text = ""
  for at, line in lines {
    if at == lines.size - 1 and not dropped.is_empty() {
      text += "Not shown: {dropped.count(each => errors.has(each)).with_noun("error")}, "
      text += "{dropped.count(each => warnings.has(each)).with_noun("warning")}\n"
    }

    if not dropped.has(at) { text += "{line}\n" }
  }

  text
}

// The second message may be cut short, which gives findings about the input as a whole.
test "any limit shortens the report on two messages as the model says" (seed: u32, cut: u8) {
  second = message_for(random_load(Int(seed) + 1))
  input = message_for(random_load(seed)) + second.first_bytes(Int(cut) * 8)
  for extras in [Extras {}, Extras { stacks: true }, Extras { rotation: Rotation.parse("SGSIN") }] {
    whole = report.build(input, extras)
    count = whole.text.count("\nerror: ") + whole.text.count("\nwarning: ")
    errors = whole.text.count("\nerror: ")
    for limit in [0, 1, errors / 2, errors, errors + 1, max(count - 1, 0), count, 1_000_000] {
      expect report.build(input, Extras { ..extras, max_findings: limit })
        == report.Report { ..whole, text: shorten(whole.text, limit) }
    }
  }
}
