const stowed = "LOC+147+0020182::5'MEA+WT++KGM:9000'"

fn parsed(input: Str) -> (List<Plan>, List<Text>) {
  var findings = Findings {}
  segments = edifact.split(input, edit findings)
  plans = read_plans(segments, edit findings)
  (plans, findings.lines())
}

test "a message's heading and a container are read" {
  (plans, problems) = parsed("""
    UNH+M1'BGM++1+9'TDT+20+7E+++ABC:172:20+++PXYZ:103:ZZZ:L?'ETOILE'LOC+5+NLRTM'LOC+61+GBFXT'
    {stowed}LOC+9+DEHAM'LOC+11+SGSIN'LOC+83+MYPKG'EQD+CN+A+42G1+++5'
    """)
  expect problems.is_empty()
  expect plans[0].heading == Heading {
    reference: "M1",
    vessel: "L'ETOILE",
    voyage: "7E",
    departure_port: "NLRTM",
    next_port: "GBFXT",
  }

  expect plans[0].unread == Map.of_pairs([("BGM", 1), ("LOC+83", 1)])
  expect plans[0].containers == [
    Container {
      segment: 11,
      number: "A",
      size_type: "42G1",
      position: "0020182",
      cell: Cell { bay: 2, row: 1, tier: 82 },
      kilograms: 9000,
      load_port: "DEHAM",
      discharge_port: "SGSIN",
    },
  ]
}

test "all of a position's equipment is kept, and its weight counts once" {
  (plans, _) = parsed("{stowed}EQD+CN+A'EQA+CN+B'EQD+CN+C'")
  expect plans[0].containers.map(container => container.kilograms) == [9000, none, none]
  expect plans[0].containers.map(container => container.is_attached) == [false, true, false]
  expect plans[0].containers.all(container => container.cell == Cell.parse("0020182"))
}

test "nothing carries over to the next position" {
  (plans, problems) = parsed("{stowed}LOC+11+SGSIN'LOC+147+DECK'EQD+CN+A'")
  expect plans[0].containers == [Container { segment: 5, number: "A", position: "DECK" }]
  expect problems == [
    `error: segment 1: position "0020182" has no equipment (EQD)`,
    `error: segment 4: position "DECK" isn't a bay, row and tier (BBBRRTT)`,
    `error: segment 4: position "DECK" has no weight (MEA+WT or MEA+VGM)`,
  ]
}

test "segments that are misplaced or unknown are reported" {
  (plans, problems) = parsed("MEA+WT++KGM:1'EQD+CN+A'eqd+CN+B'")
  expect plans[0].containers == [Container { segment: 2, number: "A" }]
  expect problems == [
    `error: segment 1: "MEA+WT++KGM:1" has no position (LOC+147) before it`,
    "error: segment 2: A has no position (LOC+147) before it",
    `error: segment 3: "eqd+CN+B" isn't a BAPLIE 2.2 segment`,
  ]
}

test "a position in another format is read as ISO, with a warning" {
  (plans, problems) = parsed("LOC+147+0020182::ZZZ'EQD+CN+A'MEA+WT++KGM:1'")
  expect plans[0].containers[0].cell == Cell { bay: 2, row: 1, tier: 82 }
  expect problems == [`warning: segment 1: "LOC+147+0020182::ZZZ" is read as ISO position 0020182`]
}

test "a six-digit position is used, with one error, whatever its format" {
  (plans, problems) = parsed("LOC+147+020182{each("", "::5", "::ZZZ")}'EQD+CN+A'MEA+WT++KGM:1'")
  expect plans[0].containers[0].cell == Cell { bay: 2, row: 1, tier: 82 }
  expect problems
    == [`error: segment 1: position "020182" has only six digits, and is read as 0020182`]
}

test "each message is a plan, and containers outside one are kept" {
  (plans, _) = parsed("EQD+CN+A'UNH+1'{stowed}EQD+CN+B'UNT'EQD+CN+C'UNH+2'EQD+CN+D'")
  expect plans.map(plan => plan.containers.map(container => container.number).join(""))
    == ["ABC", "D"]
  expect plans[0].containers[2].cell is none
}

test "a position doesn't take its weight or equipment from beyond its message" {
  (_, problems) =
    parsed("LOC+147+0010182'{each("UNT", "UNH", "UNZ", "UNB")}'MEA+WT++KGM:1'EQD+CN+A'")
  expect problems[..2] == [
    `error: segment 1: position "0010182" has no equipment (EQD)`,
    `error: segment 1: position "0010182" has no weight (MEA+WT or MEA+VGM)`,
  ]
}

test "each segment that README.md leaves out is counted, and is no error" {
  tag = each("BGM", "DTM", "RFF", "FTX", "NAD", "GID", "GDS", "DIM", "TMP", "RNG", "DGS", "MEA+VOL")
  (plans, problems) = parsed("UNH+1'{tag}'{tag}'")
  expect problems.is_empty() and plans[0].unread == Map.of_pairs([(copy tag, 2)])
}

test "a vessel with no name goes by its call sign" {
  expect parsed("UNH+1'TDT+20+7E++++++PXYZ:103'").0[0].heading.vessel == "PXYZ"
}

test "only the start of a long segment is quoted" {
  expect parsed("{"X".repeat(61)}'").1
    == ["error: segment 1: \"{"X".repeat(60)}...\" isn't a BAPLIE 2.2 segment"]
}
