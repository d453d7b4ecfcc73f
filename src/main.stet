// The command: reads a sheet, plays its steps, prints what each one does and saves its panel.
import cli
import io
import system
import ./circuit { Board }
import ./crop
import ./folder
import ./layout
import ./panel
import ./rehearsal { Refusal }
import ./sheet { Sheet }
import ./wiring { Wiring }
import ./wording

// Rehearses a wind farm's switching sheet. It stops at a step that would ground a supply, move a
// locked switch, take the ground off a permit's work area, or issue a permit for a work area that
// isn't all grounded.
data Options {
  sheet: cli.File,
  out: cli.File?,  // save an SVG panel for each step in this folder
  whole: Bool,     // show the whole farm in every panel, with no cropping
}

Options is cli.Cli { sheet as "SHEET", out as "-o --out FOLDER" }

// Each holds the message for the user.
type Failure = bad_input(Text) | lost_output(Text)

fn read_sheet(file: cli.File) -> Sheet fails Failure {
  text = io.read_text(file.path()) catch e { fail Failure.bad_input(e.unquoted()) }
  sheet.parse(text) catch mistake {
    place = if mistake.line is some(line) { "{file.text()}:{line}" } else { file.text() }
    fail Failure.bad_input("{place}: {mistake.message}")
  }
}

// There's no refusal if every step was carried out.
data Ending { refusal: Refusal?, print_failure: io.Error? }

fn incomplete_output(cause: io.Error) -> Text { "the output is incomplete: {cause.unquoted()}" }

fn run(options: Options) -> Ending fails Failure {
  parsed = read_sheet(options.sheet)
  wired = wiring.wire(parsed)
  board = Board(wired.circuit) catch short {
    route = wording.short_route(parsed, short)
    fail Failure.bad_input("{options.sheet.text()}: the starting positions connect {route}")
  }

  rehearse(options, parsed, wired, board) catch failure {
    fail match failure {
      io.Error(e) => Failure.lost_output(incomplete_output(e))
      folder.SheetIsAPanel(_) => Failure.bad_input("a panel would replace {options.sheet.text()}")
    }
  }
}

// Prints until a write fails. That ends the run, unless there are panels to save.
type Printer { has_panels: Bool, failure: io.Error? = none }

fn Printer.print(edit self, text: Str) {
  if @failure is not none { return }
  io.write_stdout(text) catch e {
    if not @has_panels { fail e }
    @failure = e
  }
}

fn rehearse(options: Options, parsed: Sheet, wired: Wiring, take board: Board) -> Ending {
  claim if succeeds and io.write_stdout failed { result.print_failure is not none }
  claim if io.make_folders failed or io.remove failed or io.save failed { fails io.Error }

  diagram = layout.lay_out(parsed, wired)
  out_folder = options.out?.path()
  if out_folder is some(out) { folder.prepare(out, options.sheet.path()) }
  var printer = Printer { has_panels: out_folder is not none }
  printer.print("{parsed.title}\n")
  last = rehearsal.play(board, parsed.steps, wired.work_areas, frame => {
    account = wording.account(parsed, wired, frame)
    if out_folder is some(out) {
      window = if options.whole { crop.whole_page(diagram) } else { crop.window(diagram, frame) }
      svg = panel.render(parsed, diagram, frame, account, window)
      folder.save(out, folder.panel_name(frame.number, parsed.steps.size), svg)
    }

    printer.print(account.entry())
  })

  if wording.closing(parsed, last) is some(text) { printer.print(text) }
  Ending { refusal: last.refusal(), print_failure: printer.failure }
}

fn report(exit_code: u8, message: Str) -> u8 {
  io.report(exit_code, "switching: {system.unquoted_line(message)}")
}

// The library would print this too, but has its own exit codes for a failed write.
fn print_help(lines: [LogLine]) -> u8 {
  help = lines.map(line => "{line}\n").join("")
  io.write_stdout(help) catch e { return report(3, incomplete_output(e)) }
  0
}

fn main() -> u8 {
  claim if io.write_stdout failed { result == 3 }
  claim if io.make_folders failed or io.remove failed or io.save failed { result == 3 }
  claim before io.write_stdout(_) { io.write_stdout never failed }

  options = cli.read<Options>("switching", prints_help: false) catch e {
    return if e.reason == :help { print_help(e.help) } else { cli.report(e) }
  }

  ending = run(options) catch failure {
    return match failure {
      :bad_input(message) => report(2, message)
      :lost_output(message) => report(3, message)
    }
  }

  // Lost output outranks a stop, though both are reported.
  var exit_code: u8 = 0
  if ending.print_failure is some(e) { exit_code = report(3, incomplete_output(e)) }
  refusal = ending.refusal else return exit_code
  report(max(exit_code, 1), wording.stop_message(refusal))
}
