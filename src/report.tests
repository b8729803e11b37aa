// Single examples, which judge the printed text alone. The models are in models/.
import random
import ./models/loads
import ./samples { drawn_marks, message, stow }

test "a position that lost a digit is an error, and its container is still placed" {
  report = build(message([
    stow("0140182", "SGSIN", "CN+TSTU0000014+42G1", weight: "26000"),
    stow("015018", "SGSIN", "CN+TSTU0000020+22G1", weight: "9000"),
  ]))
  expect not report.is_valid
  expect drawn_marks(report.text)
    == Map.of_pairs([("0015018", "[ 9]"), ("0130182", "<26>"), ("0150182", "<26>")])
  expect report.text.ends_with("""
    0015018   TSTU0000020  22G1   20 ft   9,000  NLRTM  SGSIN
    0140182   TSTU0000014  42G1   40 ft  26,000  NLRTM  SGSIN

    2 units listed, 0 not placed. Known weights total 35,000 kg.
    Segments not read: BGM (1)

    error: segment 12: position "015018" has only six digits, and is read as 0015018
    INVALID: 1 error, 0 warnings

    """)
}

test "a 45-footer with the old code, in an odd bay, clashes with the next bay's container" {
  report = build(message([
    stow("0130182", "SGSIN", "CN+TSTU0000014+9500", weight: "26000"),
    stow("0150182", "SGSIN", "CN+TSTU0000020+22G1", weight: "9000"),
  ]))
  expect not report.is_valid
  expect drawn_marks(report.text)
    == Map.of_pairs([("0110182", "?26?"), ("0130182", "?26?"), ("0150182", "XXXX")])
  expect report.text.ends_with("""
    error: segment 11: TSTU0000014 is 45 ft and needs an even bay, but is at 0130182
    error: segment 16: clash in 0150182: TSTU0000014 (45 ft at 0130182) and TSTU0000020 (20 ft at 0150182)
    INVALID: 2 errors, 0 warnings

    """)
}

test "lengths from 30 to 53 ft are listed and drawn as long, and only another gets a warning" {
  report = build(message([
    stow("0020182", "SGSIN", "CN+TSTU0000014+32G1", weight: "14000"),
    stow("0020282", "SGSIN", "CN+TSTU0000020+9500", weight: "15000"),
    stow("0020382", "SGSIN", "CN+TSTU0000035+M5G1", weight: "16000"),
    stow("0020482", "SGSIN", "CN+TSTU0000040+N5G1", weight: "17000"),
    stow("0020184", "SGSIN", "CN+TSTU0000056+P5G1", weight: "18000"),
    stow("0010102", "SGSIN", "CN+TSTU0000061+12G1", weight: "5000"),
  ]))
  expect report.text.ends_with("""
    [12] 20 ft   <12> 30 ft or more, in both its bays   ?12? length in doubt   XXXX clash

    Bay 001
          04   02   01   03
      84   .    .  <18>   .
      82 <17> <15> <14> <16>
    deck ===================
      02   .    .  ? 5?   .

    Bay 003
          04   02   01   03
      84   .    .  <18>   .
      82 <17> <15> <14> <16>
    deck ===================
      02   .    .    .    .

    Position  Container    Type  Length      kg  From   To     Note
    0010102   TSTU0000061  12G1    ? ft   5,000  NLRTM  SGSIN
    0020182   TSTU0000014  32G1   30 ft  14,000  NLRTM  SGSIN
    0020184   TSTU0000056  P5G1   53 ft  18,000  NLRTM  SGSIN
    0020282   TSTU0000020  9500   45 ft  15,000  NLRTM  SGSIN
    0020382   TSTU0000035  M5G1   48 ft  16,000  NLRTM  SGSIN
    0020482   TSTU0000040  N5G1   49 ft  17,000  NLRTM  SGSIN

    6 units listed, 0 not placed. Known weights total 85,000 kg.
    Segments not read: BGM (1)

    warning: segment 36: TSTU0000061 has size-type "12G1", whose length isn't known
    VALID: 0 errors, 1 warning

    """)
}

test "a container that's sent with a blank kind and again in lower case is aboard twice" {
  report = build(message([
    stow("0010182", "SGSIN", "+TSTU0000014+22G1"),
    stow("0010282", "SGSIN", "cn+TSTU0000014+22G1"),
    stow("0010382", "SGSIN", "te+TRAILER1+22G1", weight: "3000"),
  ]))
  expect not report.is_valid
  expect report.text.ends_with("""
    0010182   TSTU0000014  22G1   20 ft  12,000  NLRTM  SGSIN
    0010282   TSTU0000014  22G1   20 ft  12,000  NLRTM  SGSIN
    0010382   TRAILER1     22G1   20 ft   3,000  NLRTM  SGSIN  kind TE

    3 units listed, 0 not placed. Known weights total 27,000 kg.
    Segments not read: BGM (1)

    error: segment 16: TSTU0000014 is already in the plan, at segment 11
    INVALID: 1 error, 0 warnings

    """)
}

test "a number is a duplicate just when both are containers, however their kinds are written" {
  container_kinds: List<Text> = ["CN", "cn", "Cn", "cN", "", " ", "\t"]
  kinds = container_kinds + ["BB", "bb", "te", "C", "CNN"]
  (first, second) = (kinds[each(0..kinds.size)], kinds[each(0..kinds.size)])
  tag = each("EQD", "EQA")
  report = build("LOC+147+0010182'EQD+{first}+SAME'LOC+147+0030182'{tag}+{second}+SAME'")
  expect report.text.contains("error: segment 4: SAME is already in the plan, at segment 2")
    == (container_kinds.has(first) and container_kinds.has(second))
}

fn untidy(code: Str, edit rng: random.Rng) -> Text {
  var text = " ".repeat(rng.below(2))
  for char in code.chars {
    text.push_char(if rng.below(2) == 0 { char } else { char.lower_ascii() })
    text += " ".repeat(rng.below(3))
  }

  text
}

test "spaces and small letters in kinds and size-types change nothing in a report" (seed: u32) {
  tidy = loads.message_for(loads.random_load(seed))
  var rng = random.new(seed), input = ""
  for line in tidy.lines() {
    var fields = line.trim_suffix("'").split('+').map(field => copy field)
    if fields[0] is "EQD" | "EQA" {
      for at in [1, 3] { fields[at] = untidy(fields[at], edit rng) }
    }

    input += "{fields.join("+")}'"
  }

  extras = Extras { rotation: Rotation.parse("GBFXT,SGSIN") }
  expect build(input, extras) == build(tidy, extras)
}

test "a container's unlikely weight gets a warning, and is still drawn and totalled" {
  report = build(message([
    stow("0010102", "SGSIN", "CN+TSTU0000014+22G1", weight: "24,000"),
    stow("0010202", "SGSIN", "CN+TSTU0000020+22G1", weight: "0"),
    stow("0010302", "SGSIN", "CN+TSTU0000035+22G1", weight: "999.5"),
    stow("0010402", "SGSIN", "CN+TSTU0000040+22G1", weight: "60000"),
    stow("0010182", "SGSIN", "CN+TSTU0000056+22G1", weight: "60001"),
    stow("0010282", "SGSIN", "BB+NLRTM00001", weight: "400"),
  ]))
  expect report.text.ends_with("""
    Bay 001
          04   02   01   03
      82   .  ? 0? [60]   .
    deck ===================
      02 [60] [ 0] [ 0] [ 1]

    Position  Container    Type  Length      kg  From   To     Note
    0010102   TSTU0000014  22G1   20 ft      24  NLRTM  SGSIN
    0010182   TSTU0000056  22G1   20 ft  60,001  NLRTM  SGSIN
    0010202   TSTU0000020  22G1   20 ft       0  NLRTM  SGSIN
    0010282   NLRTM00001   -       ? ft     400  NLRTM  SGSIN  kind BB
    0010302   TSTU0000035  22G1   20 ft   1,000  NLRTM  SGSIN
    0010402   TSTU0000040  22G1   20 ft  60,000  NLRTM  SGSIN

    6 units listed, 0 not placed. Known weights total 121,425 kg.
    Segments not read: BGM (1)

    warning: segment 11: TSTU0000014 weighs 24 kg, which is unlikely for a container
    warning: segment 16: TSTU0000020 weighs 0 kg, which is unlikely for a container
    warning: segment 31: TSTU0000056 weighs 60,001 kg, which is unlikely for a container
    VALID: 0 errors, 3 warnings

    """)
}

// In pounds, 2,204 and 132,278 round to the limits, and the amounts beside them don't.
test "a weight gets a warning just when it's a container's, and is listed outside the limits" {
  (weights, listed, is_unlikely) = each(
    ("MEA+WT++KGM:0'", "0", true),
    ("MEA+WT++KGM:999.4'", "999", true),
    ("MEA+WT++KGM:999,5'", "1,000", false),
    ("MEA+WT++KGM:60000.4'", "60,000", false),
    ("MEA+WT++KGM:60000.5'", "60,001", true),
    ("MEA+WT++KGM:999999999999999999'", "999,999,999,999,999,999", true),
    ("MEA+WT++LBR:2203'", "999", true),
    ("MEA+WT++LBR:2204'", "1,000", false),
    ("MEA+WT++LBR:132278'", "60,000", false),
    ("MEA+WT++LBR:132279'", "60,001", true),
    ("MEA+WT++KGM:24'MEA+VGM++KGM:24000'", "24,000", false),
    ("MEA+WT++KGM:24000'MEA+VGM++KGM:24'", "24", true),
    ("MEA+WT++KGM:x'", "-", false),
  )
  kind = each("CN", "cn", "", "BB", "TE")
  (number, shown) = each(("BOX", "BOX"), ("", "(unnumbered, segment 2)"))
  equipment = "EQD+{kind}+{number}+{each("22G1", "")}'"

  // The equipment after the first has no weight of its own.
  report = build("LOC+147+{each("0010182", "AFT")}'{equipment}{weights}EQA+CN+A'EQD+CN+B'")
  expect report.text.contains(" ft  {listed.pad_start(2)}  ")
  warnings = report.text.lines().filter(line => line.contains(" weighs ")).join("\n")
  expect warnings
    == if is_unlikely and kind is not "BB" | "TE" {
      "warning: segment 2: {shown} weighs {listed} kg, which is unlikely for a container"
    } else {
      ""
    }
}

test "breakbulk on a flat rack is no clash, and is drawn as the rack with all of the weight" {
  report = build(message([
    stow("0140182", "SGSIN", "CN+TSTU0000014+42P3", weight: "5300"),
    stow("0140182", "SGSIN", "BB+NLRTM00001", weight: "31300"),
    stow("0130282", "SGSIN", "BB+NLRTM00002", weight: "4000"),
    stow("0130282", "SGSIN", "BB+NLRTM00003", weight: "6000"),
    stow("0130282", "SGSIN", "CN+TSTU0000020+2263", weight: "2700"),
  ]))
  expect report.is_valid
  expect drawn_marks(report.text)
    == Map.of_pairs([("0130282", "[13]"), ("0130182", "<37>"), ("0150182", "<37>")])
  expect report.text.ends_with("""
    0130282   NLRTM00002   -       ? ft   4,000  NLRTM  SGSIN  kind BB
    0130282   NLRTM00003   -       ? ft   6,000  NLRTM  SGSIN  kind BB
    0130282   TSTU0000020  2263   20 ft   2,700  NLRTM  SGSIN
    0140182   TSTU0000014  42P3   40 ft   5,300  NLRTM  SGSIN
    0140182   NLRTM00001   -       ? ft  31,300  NLRTM  SGSIN  kind BB

    5 units listed, 0 not placed. Known weights total 49,300 kg.
    Segments not read: BGM (1)

    VALID: 0 errors, 0 warnings

    """)
}

test "a second flat rack is a clash in just the space that it shares, which names the cargo too" {
  report = build(message([
    stow("0140182", "SGSIN", "CN+TSTU0000014+42P3", weight: "5300"),
    stow("0140182", "SGSIN", "BB+NLRTM00001", weight: "31300"),
    stow("0150182", "SGSIN", "CN+TSTU0000020+22P1", weight: "2700"),
  ]))
  expect drawn_marks(report.text) == Map.of_pairs([("0130182", "<37>"), ("0150182", "XXXX")])
  expect report.text.ends_with("""
    error: segment 16: clash in 0150182: TSTU0000014 (40 ft at 0140182) and NLRTM00001 (? ft at 0140182) and TSTU0000020 (20 ft at 0150182)
    INVALID: 1 error, 0 warnings

    """)
}

test "breakbulk clashes unless it has no size-type and is on a flat rack" {
  report = build(message([
    stow("0010182", "SGSIN", "CN+TSTU0000014+22G1", weight: "9000"),
    stow("0010182", "SGSIN", "BB+NLRTM00001", weight: "4000"),
    stow("0010282", "SGSIN", "BB+NLRTM00002", weight: "5000"),
    stow("0010282", "SGSIN", "BB+NLRTM00003", weight: "6000"),
    stow("0010382", "SGSIN", "CN+TSTU0000020+22P1", weight: "2700"),
    stow("0010382", "SGSIN", "BB+NLRTM00004+22G1", weight: "7000"),
  ]))
  expect report.text.contains("\n  82   .  XXXX XXXX XXXX\n")
  expect report.text.ends_with("""
    error: segment 16: clash in 0010182: TSTU0000014 (20 ft at 0010182) and NLRTM00001 (? ft at 0010182)
    error: segment 26: clash in 0010282: NLRTM00002 (? ft at 0010282) and NLRTM00003 (? ft at 0010282)
    error: segment 36: clash in 0010382: TSTU0000020 (20 ft at 0010382) and NLRTM00004 (20 ft at 0010382)
    INVALID: 3 errors, 0 warnings

    """)
}
