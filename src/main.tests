// These tests run the real main on a simulated machine.
import server/scenarios { CommandResult, run_command, start_command }

const valid: Str = embed "../examples/valid.edi"
const clash: Str = embed "../examples/clash.edi"
const clash_report: Str = embed "../examples/clash.txt"

fn with_tool(scene: fn()) {
  scenarios.run(main, autostart: false, files: [("clash.edi", clash)], scene)
}

test "a clash is drawn and named, and exits with 1" with scenarios {
  with_tool(() => {
    expect run_command("clash.edi") == CommandResult { exit_code: 1, stdout: clash_report }
  })
}

test "a valid message on standard input exits with 0, even with a warning" with scenarios {
  with_tool(() => {
    clean = run_command("", input: valid)
    expect clean.exit_code == 0 and clean.stdout.ends_with("\n\nVALID: 0 errors, 0 warnings\n")
    older = run_command("-", input: valid.replace("SMDG22", "SMDG20"))
    expect older.exit_code == 0 and older.stdout.ends_with("\nVALID: 0 errors, 1 warning\n")
  })
}

test "empty input is invalid, and a missing file exits with 2" with scenarios {
  with_tool(() => {
    expect run_command("", input: "") == CommandResult {
      exit_code: 1,
      stdout: "error: the input has no message (UNH)\nINVALID: 1 error, 0 warnings\n",
    }

    expect run_command("x")
      == CommandResult { exit_code: 2, stderr: "bayplan: \"x\": no such file or folder\n" }
  })
}

test "a reader that goes away doesn't change the verdict" with scenarios {
  with_tool(() => {
    process = start_command("clash.edi")
    process.close_output()
    expect process.wait_for_exit(1m) == 1
  })
}
