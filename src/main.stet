// bayplan [--stacks] [--rotation PORTS] [--max-findings N] [FILE]
import cli
import io
import ./report
import ./rotation { Rotation }

// Validates a BAPLIE 2.2 stowage message, and prints its bays, its containers and their clashes.
// Exits with 0 if it's valid, and 1 if it has errors.
data Options {
  file: cli.FileOrDash?,  // the message; standard input if it's - or left out
  stacks: Bool,           // check what each unit stands on
  rotation: Text?,        // check that too, and list the restows at each port, as in GBFXT,SGSIN
  // print N findings, errors first, and count the rest, but print every clash
  max_findings: MaxFindings?,
}

Options is cli.Cli {
  file as "FILE", rotation as "--rotation PORTS", max_findings as "--max-findings N"
}

type MaxFindings = Int where 0 <= it <= 1_000_000

fn main() -> u8 {
  claim after io.Reader.read_all(_) returned bytes { report.build(bytes, _) called }

  // The report is what's written, and its verdict is the exit code unless the writing fails.
  claim every report.build(_, _) returned built {
    result == 3 or result == if built.is_valid { 0 } else { 1 }
  }

  // No path exits with 0 unchecked, except --help, which cli.report answers.
  claim if result == 0 { report.build(_, _) returned _ or cli.report called }

  claim after report.build(_, _) returned _ { io.write_stdout called }
  claim before io.write_stdout(written) {
    last report.build(_, _) returned built and written == built.text.bytes
  }

  options = cli.read<Options>("bayplan") catch e { return cli.report(e) }
  var extras = report.Extras { stacks: options.stacks, max_findings: options.max_findings }
  if options.rotation is some(ports) {
    extras.rotation = Rotation.parse(ports)
      else return cli.report(cli.invalid("bayplan", "--rotation has an empty port"))
  }

  input = io.reader_or_stdin(options.file?.path()).read_all() catch e {
    return io.report(2, "bayplan: {e}")
  }

  checked = report.build(input, extras)
  io.write_stdout(checked.text) catch e {
    // A planner who quits a pager early has seen what they wanted.
    if e.reason != :closed {
      return io.report(3, "bayplan: the output is incomplete: {e}")
    }
  }

  if checked.is_valid { 0 } else { 1 }
}
