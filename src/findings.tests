// These are in the order in which they were found, which isn't the order of the input.
const found = Findings {
  all: [
    Finding { severity: :error, segment: none, message: "last" },
    Finding { severity: :warning, segment: 4, message: "light" },
    Finding { severity: :error, segment: 4, message: "twice" },
    Finding { severity: :error, segment: 4, message: "tied" },
    Finding { severity: :warning, segment: 1, message: "old" },
    Finding { severity: :error, segment: 2, message: "first" },
  ],
}

fn messages(findings: Findings) -> Text { findings.all.map(finding => finding.message).join(" ") }

test "errors are chosen before warnings, each in the order of the input" {
  (limit, shown, hidden) = each(
    (0, "", "old first light twice tied last"),
    (1, "first", "old light twice tied last"),
    (2, "first twice", "old light tied last"),
    (4, "first twice tied last", "old light"),
    (5, "old first twice tied last", "light"),
    (6, "old first light twice tied last", ""),
    (7, "old first light twice tied last", ""),
  )
  choice = found.choose(limit)
  expect messages(choice.shown) == shown and messages(choice.hidden) == hidden
}

test "a clash is one of those chosen if its turn comes, and is otherwise shown as well" {
  clash = Finding { severity: :error, segment: 3, message: "clash", is_clash: true }
  (limit, shown) = each(
    (0, "clash"),
    (1, "first clash"),
    (2, "first clash"),
    (3, "first clash twice"),
    (6, "old first clash twice tied last"),
  )
  expect messages(Findings { all: found.all + [clash] }.choose(limit).shown) == shown
}
