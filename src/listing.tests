import ./report { build }

test "equipment that can't be drawn is still listed" {
  report = build("LOC+147+AFT'EQD+BB+CRANE'LOC+147+0010182'EQD+CN++22P1'EQA+CN+FLAT'")
  expect report.text.contains("""
    0010182   (unnumbered, segment 4)  22P1   20 ft   -  -     -
    0010182   FLAT                     -       ? ft   -  -     -   attached
    AFT       CRANE                    -       ? ft   -  -     -   kind BB, NOT PLACED

    3 units listed, 1 not placed.
    """)
}

test "equipment of any kind is listed as often as it's sent" {
  kind = each("CN", "BB", "CH", "TE", "")
  report = build("LOC+147+0010182'EQD+{kind}+SAME'EQA+{kind}+SAME'".repeat(2))
  expect report.text.count("\n0010182   SAME ") == 4
}

test "the list is in order of position, however that was written" {
  report = build("LOC+147+0050182'EQD++C'LOC+147+030182'EQD++B'LOC+147+0010182'EQD++A'")
  rows = report.text.lines().filter(line => line.starts_with("00"))
  expect rows.map(line => line[10..11]).join("") == "ABC"
}

test "a row with an overlong field is listed whole and in order, and widens no other" {
  long = "B".repeat(100)
  report = build("LOC+147+0010182'EQD+CN+A'LOC+147+0030182'EQD+CN+{long}'LOC+147+0050182'EQD+CN+C'")
  expect report.text.contains("""
    Position  Container  Type  Length  kg  From  To  Note
    0010182   A          -       ? ft   -  -     -
    0030182  {long}  -  ? ft  -  -  -
    0050182   C          -       ? ft   -  -     -
    """)
}

test "the largest weights add up" {
  report = build("LOC+147+0010182'MEA+WT++KGM:999999999999999999'EQD'".repeat(10))
  expect report.text.contains("total 9,999,999,999,999,999,990 kg")
}
