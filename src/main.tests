// These tests run the real main on a simulated machine.
import server/scenarios { CommandResult, read_file, run_command, start_command, write_file }
import ./samples { message, stow }

const valid: Str = embed "../examples/valid.edi"
const clash: Str = embed "../examples/clash.edi"
const clash_report: Str = embed "../examples/clash.txt"

fn with_tool(scene: fn()) {
  scenarios.run(main, autostart: false, files: [("clash.edi", clash)], scene)
}

const title_and_legend = """
  Message 1: vessel ORION, voyage 7E, from NLRTM to GBFXT

  Bays are seen from astern, with port on the left. Cells show tonnes.
  [12] 20 ft   <12> 30 ft or more, in both its bays   ?12? length in doubt   XXXX clash
  """

// The whole result of a run on one of `message`'s plans, whose report has `body` after the legend.
fn reported(exit_code: u8, body: Str) -> CommandResult {
  CommandResult { exit_code, stdout: "{title_and_legend}\n\n{body}" }
}

// --- Input and exit codes

test "a clash is drawn and named, and exits with 1" with scenarios {
  with_tool(() => {
    expect run_command("clash.edi") == CommandResult { exit_code: 1, stdout: clash_report }
  })
}

test "a valid message on standard input exits with 0, even with a warning" with scenarios {
  with_tool(() => {
    clean = run_command("", input: valid)
    expect clean.exit_code == 0 and clean.stdout.ends_with("\n\nVALID: 0 errors, 0 warnings\n")
    older = run_command("-", input: valid.replace("SMDG22", "SMDG20"))
    expect older.exit_code == 0 and older.stdout.ends_with("\nVALID: 0 errors, 1 warning\n")
  })
}

test "empty input is invalid, and a missing file exits with 2" with scenarios {
  with_tool(() => {
    expect run_command("", input: "") == CommandResult {
      exit_code: 1,
      stdout: "error: the input has no message (UNH)\nINVALID: 1 error, 0 warnings\n",
    }

    for file in ["x", "missing.edi"] {
      expect run_command(file)
        == CommandResult { exit_code: 2, stderr: "bayplan: \"{file}\": no such file or folder\n" }
    }
  })
}

test "a reader that goes away doesn't change the verdict" with scenarios {
  with_tool(() => {
    process = start_command("clash.edi")
    process.close_output()
    expect process.wait_for_exit(1m) == 1
  })
}

const readme: Str = embed "../README.md"
const examples = embed "../examples/"

// An example is an indented command, and then what it prints, with ... for lines that are left out.
test "each example in README.md prints what it shows" with scenarios {
  shown = readme.split_text("\n    $ tmp/main ").list()[1..]
  expect shown.size == 5
  with_tool(() => {
    for (name, contents) in examples { write_file("examples/{name}", contents) }
    for example in shown {
      lines = example.lines()
      end = lines[1..].find_where(line => line != "" and not line.starts_with("    "))
        else panic("text follows each example")
      (arguments, redirected) = lines[0].cut('<')
      input = redirected.map(path => read_file(path.trim()) else panic("it's in examples/"))
      printed = run_command(arguments, input: input else "").stdout
      sample = lines[1..end].map(line => "{line.trim_prefix("    ")}\n").join("")
      for excerpt in sample.split_text("...\n") { expect printed.contains(excerpt) }
    }
  })
}

// --- Reading a message

test "an EQA that's swallowed by a lost terminator is an error" with scenarios {
  input = message([stow("0020182", "GBFXT", "CN+TSTU0000014+42P3+++4EQA+CN+TSTU0000035")])
  body = """
    Bay 001
          02   01
      82   .  <12>
    deck =========

    Bay 003
          02   01
      82   .  <12>
    deck =========

    Position  Container    Type  Length      kg  From   To     Note
    0020182   TSTU0000014  42P3   40 ft  12,000  NLRTM  GBFXT

    1 unit listed, 0 not placed. Known weights total 12,000 kg.
    Segments not read: BGM (1)

    error: segment 11: a terminator seems to be missing before EQA
    INVALID: 1 error, 0 warnings

    """
  with_tool(() => {
    expect run_command("", input: input) == reported(exit_code: 1, body: body)
  })
}

test "a segment that isn't read can swallow an EQD, but escaped text isn't one" with scenarios {
  input = message([
    stow(
      "0020182",
      "GBFXT'FTX+AAA+++SEE EQA?+CN?+BELOW",
      "CN+TSTU0000014+42P3'NAD+CA+EXL:172:20EQD+CN+TSTU0000020+42P3",
    ),
  ])
  body = """
    Bay 001
          02   01
      82   .  <12>
    deck =========

    Bay 003
          02   01
      82   .  <12>
    deck =========

    Position  Container    Type  Length      kg  From   To     Note
    0020182   TSTU0000014  42P3   40 ft  12,000  NLRTM  GBFXT

    1 unit listed, 0 not placed. Known weights total 12,000 kg.
    Segments not read: BGM (1), FTX (1), NAD (1)

    error: segment 13: a terminator seems to be missing before EQD
    INVALID: 1 error, 0 warnings

    """
  with_tool(() => {
    expect run_command("", input: input) == reported(exit_code: 1, body: body)
  })
}

test "a small letter or a space hides no clash or duplicate" with scenarios {
  input = message([
    stow("0030182", "GBFXT", "CN+TSTU0000014+l5g1"),
    stow("0050182", "GBFXT", "CN+TSTU0000020+22G1"),
    stow("0050282", "GBFXT", "CN +TSTU0000020+ 22G1"),
  ])
  body = """
    Bay 001
          02   01
      82   .  ?12?
    deck =========

    Bay 003
          02   01
      82   .  ?12?
    deck =========

    Bay 005
          02   01
      82 [12] XXXX
    deck =========

    Position  Container    Type  Length      kg  From   To     Note
    0030182   TSTU0000014  L5G1   45 ft  12,000  NLRTM  GBFXT
    0050182   TSTU0000020  22G1   20 ft  12,000  NLRTM  GBFXT
    0050282   TSTU0000020  22G1   20 ft  12,000  NLRTM  GBFXT

    3 units listed, 0 not placed. Known weights total 36,000 kg.
    Segments not read: BGM (1)

    error: segment 11: TSTU0000014 is 45 ft and needs an even bay, but is at 0030182
    error: segment 16: clash in 0050182: TSTU0000014 (45 ft at 0030182) and TSTU0000020 (20 ft at 0050182)
    error: segment 21: TSTU0000020 is already in the plan, at segment 16
    INVALID: 3 errors, 0 warnings

    """
  with_tool(() => {
    expect run_command("", input: input) == reported(exit_code: 1, body: body)
  })
}

test "a small letter or a space makes no clash of breakbulk on a rack" with scenarios {
  input = message([
    stow("0020182", "GBFXT", "CN+TSTU0000014+42p3'EQA+ cn+TSTU0000020"),
    stow("0020182", "GBFXT", "BB +CRATE1"),
  ])
  body = """
    Bay 001
          02   01
      82   .  <24>
    deck =========

    Bay 003
          02   01
      82   .  <24>
    deck =========

    Position  Container    Type  Length      kg  From   To     Note
    0020182   TSTU0000014  42P3   40 ft  12,000  NLRTM  GBFXT
    0020182   TSTU0000020  -       ? ft       -  NLRTM  GBFXT  attached
    0020182   CRATE1       -       ? ft  12,000  NLRTM  GBFXT  kind BB

    3 units listed, 0 not placed. Known weights total 24,000 kg.
    Segments not read: BGM (1)

    VALID: 0 errors, 0 warnings

    """
  with_tool(() => {
    expect run_command("", input: input) == reported(exit_code: 0, body: body)
  })
}

test "a trailer of unknown length gets a warning, and breakbulk gets none" with scenarios {
  input = message([
    stow("0030182", "GBFXT", "TE+TRAILER1+H2G1"),
    stow("0050182", "GBFXT", "CN+TSTU0000014+22G1"),
    stow("0030282", "GBFXT", "TE+TRAILER2"),
    stow("0050282", "GBFXT", "BB+CRATE1"),
  ])
  body = """
    Bay 003
          02   01
      82 ?12? ?12?
    deck =========

    Bay 005
          02   01
      82 ?12? [12]
    deck =========

    Position  Container    Type  Length      kg  From   To     Note
    0030182   TRAILER1     H2G1    ? ft  12,000  NLRTM  GBFXT  kind TE
    0030282   TRAILER2     -       ? ft  12,000  NLRTM  GBFXT  kind TE
    0050182   TSTU0000014  22G1   20 ft  12,000  NLRTM  GBFXT
    0050282   CRATE1       -       ? ft  12,000  NLRTM  GBFXT  kind BB

    4 units listed, 0 not placed. Known weights total 48,000 kg.
    Segments not read: BGM (1)

    warning: segment 11: TRAILER1 has size-type "H2G1", whose length isn't known
    warning: segment 21: TRAILER2 has size-type "", whose length isn't known
    VALID: 0 errors, 2 warnings

    """
  with_tool(() => {
    expect run_command("", input: input) == reported(exit_code: 0, body: body)
  })
}

test "other delimiters, escaped and wrapped, hide no clash" with scenarios {
  lines = [
    "UNA>*.! ~UNB*UNOA>2*A*B*270106>0800*9~UN",
    "H*1*BAPLIE>D>95B>UN>SMDG22~BGM**1*9~TDT*",
    "20*7E***EXL>172>20***PXYZ>103>ZZZ>ORION~",
    "LOC*5*NLRTM~LOC*61*GBFXT~LOC*147*0020182",
    ">>5~MEA*WT**KGM>12000~LOC*9*NLRTM~LOC*11",
    "*GBFXT~EQD*CN*A!*B!>C!~D!!E*42G1~LOC*147",
    "*0030182>>5~MEA*WT**KGM>12000~LOC*9*NLRT",
    "M~LOC*11*GBFXT~EQD*CN*TSTU0000020*22G1~U",
    "NT*16*1~UNZ*1*9~",
  ]
  input = lines.map(line => "{line}\r\n").join("")
  body = """
    Bay 001
          02   01
      82   .  <12>
    deck =========

    Bay 003
          02   01
      82   .  XXXX
    deck =========

    Position  Container    Type  Length      kg  From   To     Note
    0020182   A*B>C~D!E    42G1   40 ft  12,000  NLRTM  GBFXT
    0030182   TSTU0000020  22G1   20 ft  12,000  NLRTM  GBFXT

    2 units listed, 0 not placed. Known weights total 24,000 kg.
    Segments not read: BGM (1)

    warning: segment 11: A*B>C~D!E isn't four letters and seven digits
    error: segment 16: clash in 0030182: A*B>C~D!E (40 ft at 0020182) and TSTU0000020 (20 ft at 0030182)
    INVALID: 1 error, 1 warning

    """
  with_tool(() => {
    expect run_command("", input: input) == reported(exit_code: 1, body: body)
  })
}

test "a message that's cut short inside a segment still lists that segment's container"
    with scenarios {
  whole = message([
    stow("0010182", "GBFXT", "CN+TSTU0000014+22G1"),
    stow("0010282", "GBFXT", "CN+TSTU0000020+22G1"),
  ])
  (input, _) = whole.cut_text("'\nUNT")
  body = """
    Bay 001
          02   01
      82 [12] [12]
    deck =========

    Position  Container    Type  Length      kg  From   To     Note
    0010182   TSTU0000014  22G1   20 ft  12,000  NLRTM  GBFXT
    0010282   TSTU0000020  22G1   20 ft  12,000  NLRTM  GBFXT

    2 units listed, 0 not placed. Known weights total 24,000 kg.
    Segments not read: BGM (1)

    error: segment 1: UNB is never closed by UNZ
    error: segment 2: UNH is never closed by UNT
    error: segment 16: the input ends without a terminator
    INVALID: 3 errors, 0 warnings

    """
  with_tool(() => {
    expect run_command("", input: input) == reported(exit_code: 1, body: body)
  })
}

test "a verified mass replaces a declared weight, and pounds become kilograms" with scenarios {
  input = """
    UNB+UNOA:2+A+B+270106:0800+9'UNH+1+BAPLIE:D:95B:UN:SMDG22'BGM++1+9'
    TDT+20+7E+++EXL:172:20+++PXYZ:103:ZZZ:ORION'LOC+5+NLRTM'LOC+61+GBFXT'
    LOC+147+0010182::5'LOC+9+NLRTM'LOC+11+GBFXT'MEA+WT++KGM:20000'MEA+VGM++KGM:21499.5'
    EQD+CN+TSTU0000014+22G1'
    LOC+147+0010282::5'LOC+9+NLRTM'LOC+11+GBFXT'MEA+WT++LBR:67200'
    EQD+CN+TSTU0000020+22G1'
    UNT+17+1'UNZ+1+9'
    """
  body = """
    Bay 001
          02   01
      82 [30] [22]
    deck =========

    Position  Container    Type  Length      kg  From   To     Note
    0010182   TSTU0000014  22G1   20 ft  21,500  NLRTM  GBFXT
    0010282   TSTU0000020  22G1   20 ft  30,481  NLRTM  GBFXT

    2 units listed, 0 not placed. Known weights total 51,981 kg.
    Segments not read: BGM (1)

    VALID: 0 errors, 0 warnings

    """
  with_tool(() => {
    write_file("plan.edi", input)
    expect run_command("plan.edi") == reported(exit_code: 0, body: body)
  })
}

// --- The stacks

test "a container in mid-air is only reported with --stacks" with scenarios {
  input = message([
    stow("0140182", "GBFXT", "CN+TSTU0000014+42G1"),
    stow("0140186", "GBFXT", "CN+TSTU0000020+42G1"),
    stow("0140188", "GBFXT", "CN+TSTU0000035+42G1"),
    stow("0130204", "GBFXT", "CN+TSTU0000040+22G1"),
    stow("0140206", "GBFXT", "CN+TSTU0000056+42G1"),
    stow("0140284", "GBFXT", "CN+TSTU0000061+42G1"),
    stow("0140288", "GBFXT", "BB+NLRTM00001"),
  ])
  plan = """
    Bay 013
          02   01
      88 ?12? <12>
      86   .  <12>
      84 <12>   .
      82   .  <12>
    deck =========
      06 <12>   .
      04 [12]   .

    Bay 015
          02   01
      88 ?12? <12>
      86   .  <12>
      84 <12>   .
      82   .  <12>
    deck =========
      06 <12>   .
      04   .    .

    Position  Container    Type  Length      kg  From   To     Note
    0130204   TSTU0000040  22G1   20 ft  12,000  NLRTM  GBFXT
    0140182   TSTU0000014  42G1   40 ft  12,000  NLRTM  GBFXT
    0140186   TSTU0000020  42G1   40 ft  12,000  NLRTM  GBFXT
    0140188   TSTU0000035  42G1   40 ft  12,000  NLRTM  GBFXT
    0140206   TSTU0000056  42G1   40 ft  12,000  NLRTM  GBFXT
    0140284   TSTU0000061  42G1   40 ft  12,000  NLRTM  GBFXT
    0140288   NLRTM00001   -       ? ft  12,000  NLRTM  GBFXT  kind BB

    7 units listed, 0 not placed. Known weights total 84,000 kg.
    Segments not read: BGM (1)
    """
  closing = """
    error: segment 16: TSTU0000020 at 0140186 has nothing under it in bay 013
    error: segment 16: TSTU0000020 at 0140186 has nothing under it in bay 015
    warning: segment 31: TSTU0000056 at 0140206 has nothing under it in bay 015
    INVALID: 2 errors, 1 warning

    """
  with_tool(() => {
    expect run_command("--stacks", input: input)
      == reported(exit_code: 1, body: "{plan}\n\n{closing}")
    expect run_command("", input: input)
      == reported(exit_code: 0, body: "{plan}\n\nVALID: 0 errors, 0 warnings\n")
  })
}

test "a twenty-footer on a longer unit is an error, unless the deck is between them"
    with scenarios {
  input = message([
    stow("0130184", "GBFXT", "CN+TSTU0000014+22G1"),
    stow("0140182", "GBFXT", "CN+TSTU0000020+L5G1"),
    stow("0140186", "GBFXT", "CN+TSTU0000035+42G1"),
    stow("0130282", "GBFXT", "CN+TSTU0000040+22G1"),
    stow("0150282", "GBFXT", "CN+TSTU0000056+22G1"),
    stow("0140284", "GBFXT", "CN+TSTU0000061+42G1"),
    stow("0140368", "GBFXT", "CN+TSTU0000077+42G1"),
    stow("0130370", "GBFXT", "CN+TSTU0000082+22G1"),
  ])
  body = """
    Bay 013
          04   02   01   03
      86   .    .  <12>   .
      84   .  <12> [12]   .
      82   .  [12] <12>   .
      80   .    .    .    .
      78   .    .    .    .
      76   .    .    .    .
      74   .    .    .    .
      72   .    .    .    .
      70   .    .    .  [12]
    deck ===================
      68   .    .    .  <12>

    Bay 015
          04   02   01   03
      86   .    .  <12>   .
      84   .  <12>   .    .
      82   .  [12] <12>   .
      80   .    .    .    .
      78   .    .    .    .
      76   .    .    .    .
      74   .    .    .    .
      72   .    .    .    .
      70   .    .    .    .
    deck ===================
      68   .    .    .  <12>

    Position  Container    Type  Length      kg  From   To     Note
    0130184   TSTU0000014  22G1   20 ft  12,000  NLRTM  GBFXT
    0130282   TSTU0000040  22G1   20 ft  12,000  NLRTM  GBFXT
    0130370   TSTU0000082  22G1   20 ft  12,000  NLRTM  GBFXT
    0140182   TSTU0000020  L5G1   45 ft  12,000  NLRTM  GBFXT
    0140186   TSTU0000035  42G1   40 ft  12,000  NLRTM  GBFXT
    0140284   TSTU0000061  42G1   40 ft  12,000  NLRTM  GBFXT
    0140368   TSTU0000077  42G1   40 ft  12,000  NLRTM  GBFXT
    0150282   TSTU0000056  22G1   20 ft  12,000  NLRTM  GBFXT

    8 units listed, 0 not placed. Known weights total 96,000 kg.
    Segments not read: BGM (1)

    error: segment 11: TSTU0000014 at 0130184 is 20 ft and stands on TSTU0000020 at 0140182
    error: segment 21: TSTU0000035 at 0140186 has nothing under it in bay 015
    INVALID: 2 errors, 0 warnings

    """
  with_tool(() => {
    expect run_command("--stacks", input: input) == reported(exit_code: 1, body: body)
  })
}

// --- A rotation

test "a rotation with an empty port exits with 2" with scenarios {
  input = message([stow("0010182", "GBFXT", "CN+TSTU0000014+22G1")])
  with_tool(() => {
    for ports in ["GBFXT,,SGSIN", "''", "'GBFXT, '"] {
      refused = run_command("--rotation {ports}", input: input)
      expect refused.exit_code == 2 and refused.stdout == ""
      expect refused.stderr == "bayplan: --rotation has an empty port (see --help)\n"
    }
  })
}

test "lifting a forty-footer lifts what's over both its ends, even on deck" with scenarios {
  input = message([
    stow("0130102", "GBFXT", "CN+TSTU0000014+22G1"),
    stow("0150102", "CNSHA", "CN+TSTU0000020+22G1"),
    stow("0140104", "SGSIN", "CN+TSTU0000035+42G1"),
    stow("0150182", "", "CN+TSTU0000040+22G1"),
    stow("0130182", "GBFXT", "CN+TSTU0000056+22G1"),
    stow("0140282", "SGSIN", "CN+TSTU0000061+42G1"),
  ])
  body = """
    Bay 013
          02   01
      82 <12> [12]
    deck =========
      04   .  <12>
      02   .  [12]

    Bay 015
          02   01
      82 <12> [12]
    deck =========
      04   .  <12>
      02   .  [12]

    Position  Container    Type  Length      kg  From   To     Note
    0130102   TSTU0000014  22G1   20 ft  12,000  NLRTM  GBFXT
    0130182   TSTU0000056  22G1   20 ft  12,000  NLRTM  GBFXT
    0140104   TSTU0000035  42G1   40 ft  12,000  NLRTM  SGSIN
    0140282   TSTU0000061  42G1   40 ft  12,000  NLRTM  SGSIN
    0150102   TSTU0000020  22G1   20 ft  12,000  NLRTM  CNSHA
    0150182   TSTU0000040  22G1   20 ft  12,000  NLRTM  -

    6 units listed, 0 not placed. Known weights total 72,000 kg.
    Segments not read: BGM (1)

    GBFXT: 2 units off, 2 restows
      0140104 TSTU0000035 for SGSIN
      0150182 TSTU0000040 for -
    SGSIN: 2 units off, 1 restow
      0150182 TSTU0000040 for -
    Staying aboard: 2 units
      1 unit for CNSHA
      1 unit for -

    VALID: 0 errors, 0 warnings

    """
  with_tool(() => {
    expect run_command("--rotation GBFXT,SGSIN", input: input) == reported(exit_code: 0, body: body)
  })
}

test "breakbulk is above its flat rack, and attached equipment is never a restow" with scenarios {
  input = message([
    stow("0140182", "SGSIN", "BB+NLRTM00001"),
    stow("0140182", "GBFXT", "CN+TSTU0000014+42P3"),
    stow("0140282", "SGSIN", "CN+TSTU0000020+42P3"),
    stow("0140282", "GBFXT", "BB+NLRTM00002"),
    stow("0140382", "GBFXT", "CN+TSTU0000035+42G1"),
    stow("0140384", "SGSIN", "CN+TSTU0000040+42P3'EQA+CN+TSTU0000056"),
  ])
  body = """
    Bay 013
          04   02   01   03
      84   .    .    .  <12>
      82   .  <24> <24> <12>
    deck ===================

    Bay 015
          04   02   01   03
      84   .    .    .  <12>
      82   .  <24> <24> <12>
    deck ===================

    Position  Container    Type  Length      kg  From   To     Note
    0140182   NLRTM00001   -       ? ft  12,000  NLRTM  SGSIN  kind BB
    0140182   TSTU0000014  42P3   40 ft  12,000  NLRTM  GBFXT
    0140282   TSTU0000020  42P3   40 ft  12,000  NLRTM  SGSIN
    0140282   NLRTM00002   -       ? ft  12,000  NLRTM  GBFXT  kind BB
    0140382   TSTU0000035  42G1   40 ft  12,000  NLRTM  GBFXT
    0140384   TSTU0000040  42P3   40 ft  12,000  NLRTM  SGSIN
    0140384   TSTU0000056  -       ? ft       -  NLRTM  SGSIN  attached

    7 units listed, 0 not placed. Known weights total 72,000 kg.
    Segments not read: BGM (1)

    GBFXT: 3 units off, 2 restows
      0140182 NLRTM00001 for SGSIN
      0140384 TSTU0000040 for SGSIN
    SGSIN: 4 units off, 0 restows
    Staying aboard: 0 units

    VALID: 0 errors, 0 warnings

    """
  with_tool(() => {
    expect run_command("--rotation GBFXT,SGSIN", input: input) == reported(exit_code: 0, body: body)
  })
}

test "a yacht on two racks is restowed whole, with what's above it" with scenarios {
  input = message([
    stow("0020182", "GBFXT", "CN+TSTU0000014+42G1"),
    stow("0020382", "SGSIN", "CN+TSTU0000020+42G1"),
    stow("0020184", "SGSIN", "CN+TSTU0000035+42P3"),
    stow("0020384", "SGSIN", "CN+TSTU0000040+42P3"),
    stow("0020184", "SGSIN", "BB+YACHT1"),
    stow("0020384", "SGSIN", "BB+yacht 1"),
    stow("0020386", "SGSIN", "BB+MAST1"),
  ])
  body = """
    Bay 001
          04   02   01   03
      86   .    .    .  ?12?
      84   .    .  <24> <24>
      82   .    .  <12> <12>
    deck ===================

    Bay 003
          04   02   01   03
      86   .    .    .  ?12?
      84   .    .  <24> <24>
      82   .    .  <12> <12>
    deck ===================

    Position  Container    Type  Length      kg  From   To     Note
    0020182   TSTU0000014  42G1   40 ft  12,000  NLRTM  GBFXT
    0020184   TSTU0000035  42P3   40 ft  12,000  NLRTM  SGSIN
    0020184   YACHT1       -       ? ft  12,000  NLRTM  SGSIN  kind BB
    0020382   TSTU0000020  42G1   40 ft  12,000  NLRTM  SGSIN
    0020384   TSTU0000040  42P3   40 ft  12,000  NLRTM  SGSIN
    0020384   yacht 1      -       ? ft  12,000  NLRTM  SGSIN  kind BB
    0020386   MAST1        -       ? ft  12,000  NLRTM  SGSIN  kind BB

    7 units listed, 0 not placed. Known weights total 84,000 kg.
    Segments not read: BGM (1)

    GBFXT: 1 unit off, 4 restows
      0020184 TSTU0000035 for SGSIN
      0020184 YACHT1 for SGSIN
      0020384 yacht 1 for SGSIN
      0020386 MAST1 for SGSIN
    SGSIN: 6 units off, 0 restows
    Staying aboard: 0 units

    VALID: 0 errors, 0 warnings

    """
  with_tool(() => {
    expect run_command("--rotation GBFXT,SGSIN", input: input) == reported(exit_code: 0, body: body)
  })
}

test "ports are compared without spaces or case, and a second call takes nothing off"
    with scenarios {
  input = message([
    stow("0010182", "gb fxt", "CN+TSTU0000014+22G1"),
    stow("0010184", "sgsin", "CN+TSTU0000020+22G1"),
    stow("0010186", "CNSHA", "CN+TSTU0000035+22G1"),
    stow("AFT", "GBFXT", "CN+TSTU0000040+22G1"),
  ])
  body = """
    Bay 001
          02   01
      86   .  [12]
      84   .  [12]
      82   .  [12]
    deck =========

    Position  Container    Type  Length      kg  From   To      Note
    0010182   TSTU0000014  22G1   20 ft  12,000  NLRTM  gb fxt
    0010184   TSTU0000020  22G1   20 ft  12,000  NLRTM  sgsin
    0010186   TSTU0000035  22G1   20 ft  12,000  NLRTM  CNSHA
    AFT       TSTU0000040  22G1   20 ft  12,000  NLRTM  GBFXT   NOT PLACED

    4 units listed, 1 not placed. Known weights total 48,000 kg.
    Segments not read: BGM (1)

    GBFXT: 2 units off, 2 restows
      0010184 TSTU0000020 for sgsin
      0010186 TSTU0000035 for CNSHA
    SGSIN: 1 unit off, 1 restow
      0010186 TSTU0000035 for CNSHA
    GBFXT: 0 units off, 0 restows
    Staying aboard: 1 unit
      1 unit for CNSHA

    error: segment 22: position "AFT" isn't a bay, row and tier (BBBRRTT)
    INVALID: 1 error, 0 warnings

    """
  with_tool(() => {
    expect run_command("--stacks --rotation 'gbfxt, SG SIN,GBFXT'", input: input)
      == reported(exit_code: 1, body: body)
  })
}

test "the ports of the units that stay are named, so a misspelt one shows" with scenarios {
  input = message([
    stow("0010182", "GBFTX", "CN+TSTU0000014+22G1"),
    stow("0010184", "SGSIN", "CN+TSTU0000020+22G1"),
    stow("0010282", "", "CN+TSTU0000035+22G1"),
    stow("0010382", "cn sha", "CN+TSTU0000040+22G1"),
    stow("0010482", "CNSHA", "CN+TSTU0000056+22G1"),
  ])
  body = """
    Bay 001
          04   02   01   03
      84   .    .  [12]   .
      82 [12] [12] [12] [12]
    deck ===================

    Position  Container    Type  Length      kg  From   To      Note
    0010182   TSTU0000014  22G1   20 ft  12,000  NLRTM  GBFTX
    0010184   TSTU0000020  22G1   20 ft  12,000  NLRTM  SGSIN
    0010282   TSTU0000035  22G1   20 ft  12,000  NLRTM  -
    0010382   TSTU0000040  22G1   20 ft  12,000  NLRTM  cn sha
    0010482   TSTU0000056  22G1   20 ft  12,000  NLRTM  CNSHA

    5 units listed, 0 not placed. Known weights total 60,000 kg.
    Segments not read: BGM (1)

    GBFXT: 0 units off, 0 restows
    SGSIN: 1 unit off, 0 restows
    Staying aboard: 4 units
      1 unit for GBFTX
      1 unit for -
      2 units for CNSHA

    VALID: 0 errors, 0 warnings

    """
  with_tool(() => {
    expect run_command("--rotation GBFXT,SGSIN", input: input) == reported(exit_code: 0, body: body)
  })
}

test "units in a clash aren't above each other, and a rotation checks the stacks too"
    with scenarios {
  input = message([
    stow("0140182", "SGSIN", "CN+TSTU0000014+42G1"),
    stow("0140184", "GBFXT", "CN+TSTU0000020+42G1"),
    stow("0150184", "SGSIN", "CN+TSTU0000035+22G1"),
    stow("0140186", "SGSIN", "CN+TSTU0000040+42G1"),
  ])
  body = """
    Bay 013
          02   01
      86   .  <12>
      84   .  <12>
      82   .  <12>
    deck =========

    Bay 015
          02   01
      86   .  <12>
      84   .  XXXX
      82   .  <12>
    deck =========

    Position  Container    Type  Length      kg  From   To     Note
    0140182   TSTU0000014  42G1   40 ft  12,000  NLRTM  SGSIN
    0140184   TSTU0000020  42G1   40 ft  12,000  NLRTM  GBFXT
    0140186   TSTU0000040  42G1   40 ft  12,000  NLRTM  SGSIN
    0150184   TSTU0000035  22G1   20 ft  12,000  NLRTM  SGSIN

    4 units listed, 0 not placed. Known weights total 48,000 kg.
    Segments not read: BGM (1)

    GBFXT: 1 unit off, 1 restow
      0140186 TSTU0000040 for SGSIN
    SGSIN: 3 units off, 0 restows
    Staying aboard: 0 units

    error: segment 21: clash in 0150184: TSTU0000020 (40 ft at 0140184) and TSTU0000035 (20 ft at 0150184)
    error: segment 21: TSTU0000035 at 0150184 is 20 ft and stands on TSTU0000014 at 0140182
    INVALID: 2 errors, 0 warnings

    """
  with_tool(() => {
    expect run_command("--rotation GBFXT,SGSIN", input: input) == reported(exit_code: 1, body: body)
  })
}

test "a second --rotation replaces the first, and a second LOC+11 is ignored" with scenarios {
  input = message([
    stow("0010182", "GBFXT'LOC+11+SGSIN", "CN+TSTU0000014+22G1"),
    stow("0010184", "SGSIN", "CN+TSTU0000020+22G1"),
  ])
  body = """
    Bay 001
          02   01
      84   .  [12]
      82   .  [12]
    deck =========

    Position  Container    Type  Length      kg  From   To     Note
    0010182   TSTU0000014  22G1   20 ft  12,000  NLRTM  GBFXT
    0010184   TSTU0000020  22G1   20 ft  12,000  NLRTM  SGSIN

    2 units listed, 0 not placed. Known weights total 24,000 kg.
    Segments not read: BGM (1)

    GBFXT: 1 unit off, 1 restow
      0010184 TSTU0000020 for SGSIN
    SGSIN: 1 unit off, 0 restows
    Staying aboard: 0 units

    VALID: 0 errors, 0 warnings

    """
  with_tool(() => {
    expect run_command("--rotation CNSHA --rotation GBFXT,SGSIN", input: input)
      == reported(exit_code: 0, body: body)
  })
}

test "unrelated breakbulk under one placeholder number is one piece" with scenarios {
  input = message([
    stow("0010182", "GBFXT", "BB+NA"),
    stow("0050182", "SGSIN", "BB+NA"),
    stow("0050282", "SGSIN", "BB+CRATE1"),
  ])
  body = """
    Bay 001
          02   01
      82   .  ?12?
    deck =========

    Bay 005
          02   01
      82 ?12? ?12?
    deck =========

    Position  Container  Type  Length      kg  From   To     Note
    0010182   NA         -       ? ft  12,000  NLRTM  GBFXT  kind BB
    0050182   NA         -       ? ft  12,000  NLRTM  SGSIN  kind BB
    0050282   CRATE1     -       ? ft  12,000  NLRTM  SGSIN  kind BB

    3 units listed, 0 not placed. Known weights total 36,000 kg.
    Segments not read: BGM (1)

    GBFXT: 1 unit off, 1 restow
      0050182 NA for SGSIN
    SGSIN: 2 units off, 0 restows
    Staying aboard: 0 units

    VALID: 0 errors, 0 warnings

    """
  with_tool(() => {
    expect run_command("--rotation GBFXT,SGSIN", input: input) == reported(exit_code: 0, body: body)
  })
}

test "a control character is replaced in the list, the restows, the ports and the findings"
    with scenarios {
  input = message([
    stow("0010182", "GBFXT", "CN+TSTU0000014+22G1"),
    stow("0010186", "cn\u{1B}sha", "TE+BOX\u{1B}1+22G1"),
  ])
  body = """
    Bay 001
          02   01
      86   .  [12]
      84   .    .
      82   .  [12]
    deck =========

    Position  Container    Type  Length      kg  From   To      Note
    0010182   TSTU0000014  22G1   20 ft  12,000  NLRTM  GBFXT
    0010186   BOX\u{FFFD}1        22G1   20 ft  12,000  NLRTM  cn\u{FFFD}sha  kind TE

    2 units listed, 0 not placed. Known weights total 24,000 kg.
    Segments not read: BGM (1)

    GBFXT: 1 unit off, 1 restow
      0010186 BOX\u{FFFD}1 for cn\u{FFFD}sha
    SGSIN: 0 units off, 0 restows
    Staying aboard: 1 unit
      1 unit for CN\u{FFFD}SHA

    error: segment 16: BOX\u{FFFD}1 at 0010186 has nothing under it in bay 001
    INVALID: 1 error, 0 warnings

    """
  with_tool(() => {
    expect run_command("--rotation GBFXT,SGSIN", input: input) == reported(exit_code: 1, body: body)
  })
}

test "two messages have their own calls, and no clash or duplicate between them" with scenarios {
  input = """
    UNB+UNOA:2+A+B+270106:0800+9'
    UNH+1+BAPLIE:D:95B:UN:SMDG22'BGM++1+9'
    TDT+20+7E+++EXL:172:20+++PXYZ:103:ZZZ:ORION'LOC+5+NLRTM'LOC+61+GBFXT'
    LOC+147+0020182::5'MEA+WT++KGM:12000'LOC+9+NLRTM'LOC+11+GBFXT'EQD+CN+TSTU0000014+42G1'
    UNT+11+1'
    UNH+2+BAPLIE:D:95B:UN:SMDG22'BGM++1+9'
    TDT+20+7E+++EXL:172:20+++PXYZ:103:ZZZ:ORION'LOC+5+NLRTM'LOC+61+GBFXT'
    LOC+147+0030182::5'MEA+WT++KGM:12000'LOC+9+NLRTM'LOC+11+CNSHA'EQD+CN+TSTU0000014+22G1'
    UNT+11+2'
    UNZ+2+9'
    """
  body = """
    Bay 001
          02   01
      82   .  <12>
    deck =========

    Bay 003
          02   01
      82   .  <12>
    deck =========

    Position  Container    Type  Length      kg  From   To     Note
    0020182   TSTU0000014  42G1   40 ft  12,000  NLRTM  GBFXT

    1 unit listed, 0 not placed. Known weights total 12,000 kg.
    Segments not read: BGM (1)

    GBFXT: 1 unit off, 0 restows
    SGSIN: 0 units off, 0 restows
    Staying aboard: 0 units

    {title_and_legend.replace("Message 1", "Message 2")}

    Bay 003
          02   01
      82   .  [12]
    deck =========

    Position  Container    Type  Length      kg  From   To     Note
    0030182   TSTU0000014  22G1   20 ft  12,000  NLRTM  CNSHA

    1 unit listed, 0 not placed. Known weights total 12,000 kg.
    Segments not read: BGM (1)

    GBFXT: 0 units off, 0 restows
    SGSIN: 0 units off, 0 restows
    Staying aboard: 1 unit
      1 unit for CNSHA

    VALID: 0 errors, 0 warnings

    """
  with_tool(() => {
    expect run_command("--rotation GBFXT,SGSIN", input: input) == reported(exit_code: 0, body: body)
  })
}

// --- A limit on the findings

test "--max-findings counts the warnings that it leaves out, if there are any" with scenarios {
  input = message([
    stow("0010182", "GBFXT", "CN+TSTU0000014+22G1", weight: "24"),
    stow("0010282", "GBFXT", "CN+TSTU0000020+22G1", weight: "18"),
    stow("0010382", "GBFXT", "CN+TSTU0000035+22G1", weight: "21"),
    stow("0010482", "GBFXT", "CN+TSTU0000040+22G1", weight: "9"),
  ])
  plan = """
    Bay 001
          04   02   01   03
      82 [ 0] [ 0] [ 0] [ 0]
    deck ===================

    Position  Container    Type  Length  kg  From   To     Note
    0010182   TSTU0000014  22G1   20 ft  24  NLRTM  GBFXT
    0010282   TSTU0000020  22G1   20 ft  18  NLRTM  GBFXT
    0010382   TSTU0000035  22G1   20 ft  21  NLRTM  GBFXT
    0010482   TSTU0000040  22G1   20 ft   9  NLRTM  GBFXT

    4 units listed, 0 not placed. Known weights total 72 kg.
    Segments not read: BGM (1)


    """
  with_tool(() => {
    expect run_command("--max-findings 2", input: input) == reported(
      exit_code: 0,
      body: plan + """
        warning: segment 11: TSTU0000014 weighs 24 kg, which is unlikely for a container
        warning: segment 16: TSTU0000020 weighs 18 kg, which is unlikely for a container
        Not shown: 0 errors, 2 warnings
        VALID: 0 errors, 4 warnings

        """,
    )

    expect run_command("--max-findings 4", input: input) == reported(
      exit_code: 0,
      body: plan + """
        warning: segment 11: TSTU0000014 weighs 24 kg, which is unlikely for a container
        warning: segment 16: TSTU0000020 weighs 18 kg, which is unlikely for a container
        warning: segment 21: TSTU0000035 weighs 21 kg, which is unlikely for a container
        warning: segment 26: TSTU0000040 weighs 9 kg, which is unlikely for a container
        VALID: 0 errors, 4 warnings

        """,
    )
  })
}

test "--max-findings chooses errors first, and prints its choice in the usual order"
    with scenarios {
  input = message([
    stow("0010182", "GBFXT", "CN+TSTU0000014+22G1", weight: "24"),
    stow("010282", "GBFXT", "CN+TSTU0000020+22G1"),
    stow("0010382", "GBFXT", "CN+TSTU0000035+22G1", weight: "21"),
    stow("AFT", "GBFXT", "CN+TSTU0000040+22G1"),
    stow("0010482", "GBFXT", "CN+TSTU0000014+22G1"),
  ])
  plan = """
    Bay 001
          04   02   01   03
      82 [12] [12] [ 0] [ 0]
    deck ===================

    Position  Container    Type  Length      kg  From   To     Note
    0010182   TSTU0000014  22G1   20 ft      24  NLRTM  GBFXT
    0010282   TSTU0000020  22G1   20 ft  12,000  NLRTM  GBFXT
    0010382   TSTU0000035  22G1   20 ft      21  NLRTM  GBFXT
    0010482   TSTU0000014  22G1   20 ft  12,000  NLRTM  GBFXT
    AFT       TSTU0000040  22G1   20 ft  12,000  NLRTM  GBFXT  NOT PLACED

    5 units listed, 1 not placed. Known weights total 36,045 kg.
    Segments not read: BGM (1)


    """
  with_tool(() => {
    expect run_command("--max-findings 2", input: input) == reported(
      exit_code: 1,
      body: plan + """
        error: segment 12: position "010282" has only six digits, and is read as 0010282
        error: segment 22: position "AFT" isn't a bay, row and tier (BBBRRTT)
        Not shown: 1 error, 2 warnings
        INVALID: 3 errors, 2 warnings

        """,
    )

    expect run_command("--max-findings 4", input: input) == reported(
      exit_code: 1,
      body: plan + """
        warning: segment 11: TSTU0000014 weighs 24 kg, which is unlikely for a container
        error: segment 12: position "010282" has only six digits, and is read as 0010282
        error: segment 22: position "AFT" isn't a bay, row and tier (BBBRRTT)
        error: segment 31: TSTU0000014 is already in the plan, at segment 11
        Not shown: 0 errors, 1 warning
        INVALID: 3 errors, 2 warnings

        """,
    )

    expect run_command("--max-findings 0", input: input) == reported(
      exit_code: 1,
      body: plan + """
        Not shown: 3 errors, 2 warnings
        INVALID: 3 errors, 2 warnings

        """,
    )
  })
}

test "--max-findings covers the stack findings too, and leaves the calls alone" with scenarios {
  input = message([
    stow("010182", "GBFXT", "CN+TSTU0000014+22G1"),
    stow("0010186", "GBFXT", "CN+TSTU0000020+22G1"),
    stow("0010190", "GBFXT", "CN+TSTU0000035+22G1"),
  ])
  plan = """
    Bay 001
          02   01
      90   .  [12]
      88   .    .
      86   .  [12]
      84   .    .
      82   .  [12]
    deck =========

    Position  Container    Type  Length      kg  From   To     Note
    0010182   TSTU0000014  22G1   20 ft  12,000  NLRTM  GBFXT
    0010186   TSTU0000020  22G1   20 ft  12,000  NLRTM  GBFXT
    0010190   TSTU0000035  22G1   20 ft  12,000  NLRTM  GBFXT

    3 units listed, 0 not placed. Known weights total 36,000 kg.
    Segments not read: BGM (1)

    GBFXT: 3 units off, 0 restows
    Staying aboard: 0 units


    """
  with_tool(() => {
    expect run_command("--rotation GBFXT --max-findings 2", input: input) == reported(
      exit_code: 1,
      body: plan + """
        error: segment 7: position "010182" has only six digits, and is read as 0010182
        error: segment 16: TSTU0000020 at 0010186 has nothing under it in bay 001
        Not shown: 1 error, 0 warnings
        INVALID: 3 errors, 0 warnings

        """,
    )
  })
}

test "no --max-findings keeps a clash from naming its containers" with scenarios {
  with_tool(() => {
    for limit in [0, 1, 1_000_000] {
      expect run_command("--max-findings {limit} clash.edi")
        == CommandResult { exit_code: 1, stdout: clash_report }
    }
  })
}

test "--max-findings exits with 2 unless it's a whole number up to a million" with scenarios {
  with_tool(() => {
    for limit in [
      "ten", "-1", "1000001", "99999999999999999999", "1.5", "1,000", "0x10", "''", "",
    ] {
      refused = run_command("--max-findings {limit}", input: valid)
      expect refused.exit_code == 2 and refused.stdout == ""
      expect refused.stderr.contains("max-findings")
    }
  })
}
