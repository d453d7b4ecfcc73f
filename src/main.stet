// The command: reads a sheet, plays its steps and prints what each one does.
import cli
import io
import system
import ./circuit { Board }
import ./rehearsal
import ./sheet { Sheet }
import ./wiring
import ./wording

// Rehearses a wind farm's switching sheet, and stops at a step that would ground a supply.
data Options { sheet: cli.File }

Options is cli.Cli { sheet as "SHEET" }

// Each holds the message for the user.
type Failure = bad_input(Text) | lost_output(Text)

fn read_sheet(file: cli.File) -> Sheet fails Failure {
  text = io.read_text(file.path()) catch e { fail Failure.bad_input(e.unquoted()) }
  sheet.parse(text) catch mistake {
    place = if mistake.line is some(line) { "{file.text()}:{line}" } else { file.text() }
    fail Failure.bad_input("{place}: {mistake.message}")
  }
}

// Returns whether every step was carried out.
fn run(options: Options) -> Bool fails Failure {
  parsed = read_sheet(options.sheet)
  wired = wiring.wire(parsed)
  board = Board(wired.circuit) catch short {
    ends = wording.short_ends(parsed, short)
    fail Failure.bad_input("{options.sheet.text()}: the starting positions connect {ends}")
  }

  {
    io.write_stdout("{parsed.title}\n")
    rehearsal.play(board, parsed.steps, frame => {
      io.write_stdout(wording.account(parsed, wired, frame).entry())
    })
  } catch e {
    fail Failure.lost_output("the output is incomplete: {e.unquoted()}")
  }
}

fn report(exit_code: u8, message: Str) -> u8 {
  io.report(exit_code, "switching: {system.unquoted_line(message)}")
}

fn main() -> u8 {
  options = cli.read<Options>("switching") catch e { return cli.report(e) }
  is_complete = run(options) catch failure {
    return match failure {
      :bad_input(message) => report(2, message)
      :lost_output(message) => report(3, message)
    }
  }

  if is_complete {
    0
  } else {
    report(1, "stopped at a step that would connect a supply to ground")
  }
}
