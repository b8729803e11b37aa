// These tests run the real main on a simulated machine.
import server/scenarios { CommandResult, run_command, start_command }
import ./samples { message }

const valid: Str = embed "../examples/valid.edi"
const clash: Str = embed "../examples/clash.edi"
const clash_report: Str = embed "../examples/clash.txt"

fn with_tool(scene: fn()) {
  scenarios.run(main, autostart: false, files: [("clash.edi", clash)], scene)
}

test "a clash is drawn and named, and exits with 1" with scenarios {
  with_tool(() => {
    expect run_command("clash.edi") == CommandResult { exit_code: 1, stdout: clash_report }
  })
}

test "a valid message on standard input exits with 0, even with a warning" with scenarios {
  with_tool(() => {
    clean = run_command("", input: valid)
    expect clean.exit_code == 0 and clean.stdout.ends_with("\n\nVALID: 0 errors, 0 warnings\n")
    older = run_command("-", input: valid.replace("SMDG22", "SMDG20"))
    expect older.exit_code == 0 and older.stdout.ends_with("\nVALID: 0 errors, 1 warning\n")
  })
}

test "empty input is invalid, and a missing file exits with 2" with scenarios {
  with_tool(() => {
    expect run_command("", input: "") == CommandResult {
      exit_code: 1,
      stdout: "error: the input has no message (UNH)\nINVALID: 1 error, 0 warnings\n",
    }

    expect run_command("x")
      == CommandResult { exit_code: 2, stderr: "bayplan: \"x\": no such file or folder\n" }
  })
}

test "a reader that goes away doesn't change the verdict" with scenarios {
  with_tool(() => {
    process = start_command("clash.edi")
    process.close_output()
    expect process.wait_for_exit(1m) == 1
  })
}

test "a container in mid-air is only reported with --stacks" with scenarios {
  input = message([
    ("0140182", "GBFXT", "CN+TSTU0000014+42G1"),
    ("0140186", "GBFXT", "CN+TSTU0000020+42G1"),
    ("0140188", "GBFXT", "CN+TSTU0000035+42G1"),
    ("0130204", "GBFXT", "CN+TSTU0000040+22G1"),
    ("0140206", "GBFXT", "CN+TSTU0000056+42G1"),
    ("0140284", "GBFXT", "CN+TSTU0000061+42G1"),
    ("0140288", "GBFXT", "BB+NLRTM00001"),
  ])
  plan = """
    Message 1: vessel ORION, voyage 7E, from NLRTM to GBFXT

    Bays are seen from astern, with port on the left. Cells show tonnes.
    [12] 20 ft   <12> 30 ft or more, in both its bays   ?12? length in doubt   XXXX clash

    Bay 013
          02   01
      88 ?12? <12>
      86   .  <12>
      84 <12>   .
      82   .  <12>
    deck =========
      06 <12>   .
      04 [12]   .

    Bay 015
          02   01
      88 ?12? <12>
      86   .  <12>
      84 <12>   .
      82   .  <12>
    deck =========
      06 <12>   .
      04   .    .

    Position  Container    Type  Length      kg  From   To     Note
    0130204   TSTU0000040  22G1   20 ft  12,000  NLRTM  GBFXT
    0140182   TSTU0000014  42G1   40 ft  12,000  NLRTM  GBFXT
    0140186   TSTU0000020  42G1   40 ft  12,000  NLRTM  GBFXT
    0140188   TSTU0000035  42G1   40 ft  12,000  NLRTM  GBFXT
    0140206   TSTU0000056  42G1   40 ft  12,000  NLRTM  GBFXT
    0140284   TSTU0000061  42G1   40 ft  12,000  NLRTM  GBFXT
    0140288   NLRTM00001   -       ? ft  12,000  NLRTM  GBFXT  kind BB

    7 units listed, 0 not placed. Known weights total 84,000 kg.
    Segments not read: BGM (1)
    """
  closing = """
    error: segment 16: TSTU0000020 at 0140186 has nothing under it in bay 013
    error: segment 16: TSTU0000020 at 0140186 has nothing under it in bay 015
    warning: segment 31: TSTU0000056 at 0140206 has nothing under it in bay 015
    INVALID: 2 errors, 1 warning

    """
  with_tool(() => {
    expect run_command("--stacks", input: input)
      == CommandResult { exit_code: 1, stdout: "{plan}\n\n{closing}" }
    expect run_command("", input: input)
      == CommandResult { exit_code: 0, stdout: "{plan}\n\nVALID: 0 errors, 0 warnings\n" }
  })
}

test "a twenty-footer on a longer unit is an error, unless the deck is between them"
    with scenarios {
  input = message([
    ("0130184", "GBFXT", "CN+TSTU0000014+22G1"),
    ("0140182", "GBFXT", "CN+TSTU0000020+L5G1"),
    ("0140186", "GBFXT", "CN+TSTU0000035+42G1"),
    ("0130282", "GBFXT", "CN+TSTU0000040+22G1"),
    ("0150282", "GBFXT", "CN+TSTU0000056+22G1"),
    ("0140284", "GBFXT", "CN+TSTU0000061+42G1"),
    ("0140368", "GBFXT", "CN+TSTU0000077+42G1"),
    ("0130370", "GBFXT", "CN+TSTU0000082+22G1"),
  ])
  stdout = """
    Message 1: vessel ORION, voyage 7E, from NLRTM to GBFXT

    Bays are seen from astern, with port on the left. Cells show tonnes.
    [12] 20 ft   <12> 30 ft or more, in both its bays   ?12? length in doubt   XXXX clash

    Bay 013
          04   02   01   03
      86   .    .  <12>   .
      84   .  <12> [12]   .
      82   .  [12] <12>   .
      80   .    .    .    .
      78   .    .    .    .
      76   .    .    .    .
      74   .    .    .    .
      72   .    .    .    .
      70   .    .    .  [12]
    deck ===================
      68   .    .    .  <12>

    Bay 015
          04   02   01   03
      86   .    .  <12>   .
      84   .  <12>   .    .
      82   .  [12] <12>   .
      80   .    .    .    .
      78   .    .    .    .
      76   .    .    .    .
      74   .    .    .    .
      72   .    .    .    .
      70   .    .    .    .
    deck ===================
      68   .    .    .  <12>

    Position  Container    Type  Length      kg  From   To     Note
    0130184   TSTU0000014  22G1   20 ft  12,000  NLRTM  GBFXT
    0130282   TSTU0000040  22G1   20 ft  12,000  NLRTM  GBFXT
    0130370   TSTU0000082  22G1   20 ft  12,000  NLRTM  GBFXT
    0140182   TSTU0000020  L5G1   45 ft  12,000  NLRTM  GBFXT
    0140186   TSTU0000035  42G1   40 ft  12,000  NLRTM  GBFXT
    0140284   TSTU0000061  42G1   40 ft  12,000  NLRTM  GBFXT
    0140368   TSTU0000077  42G1   40 ft  12,000  NLRTM  GBFXT
    0150282   TSTU0000056  22G1   20 ft  12,000  NLRTM  GBFXT

    8 units listed, 0 not placed. Known weights total 96,000 kg.
    Segments not read: BGM (1)

    error: segment 11: TSTU0000014 at 0130184 is 20 ft and stands on TSTU0000020 at 0140182
    error: segment 21: TSTU0000035 at 0140186 has nothing under it in bay 015
    INVALID: 2 errors, 0 warnings

    """
  with_tool(() => {
    expect run_command("--stacks", input: input) == CommandResult { exit_code: 1, stdout }
  })
}

test "a rotation with an empty port exits with 2" with scenarios {
  input = message([("0010182", "GBFXT", "CN+TSTU0000014+22G1")])
  with_tool(() => {
    for ports in ["GBFXT,,SGSIN", "''", "'GBFXT, '"] {
      refused = run_command("--rotation {ports}", input: input)
      expect refused.exit_code == 2 and refused.stdout == ""
      expect refused.stderr == "bayplan: --rotation has an empty port (see --help)\n"
    }
  })
}
