// Runs the real main on a simulated machine, for the tests in command/, which has a file for each
// subject.
import system { FsError }
import server/scenarios { CommandResult, main_host, read_file, run_command }

// Which write to standard output fails, counting from 0.
pub data FailingPrint { number: Size, reason: FsError = :closed }

// Standard output, where at most one write fails. So anything that's printed after it would show.
type FlakyOutput { failing: FailingPrint?, writes: Size = 0 }

FlakyOutput is Stdout {
  fn write(edit self, _data: [u8]) { panic("a buffered write can't report its failure") }
  fn flush(edit self) -> Stdout.flush { :done }

  fn write_unbuffered(edit self, data: [u8], more_ms: Int) -> Stdout.write_unbuffered {
    @writes += 1
    if @failing is some(print) and print.number == @writes - 1 { return :failed(print.reason) }
    Stdout.write_unbuffered(data, more_ms)
  }
}

// Runs `scene` on a new machine, which has the sheet in a file named "in".
pub fn with_sheet(text: Str, failing: FailingPrint? = none, scene: fn()) {
  scenarios.run(
    () => with Stdout = FlakyOutput { failing } { main() },
    autostart: false,
    files: [("in", text.bytes)],
    scene: scene,
  )
}

pub fn saved(name: Str) -> Text { read_file("out/{name}") else panic("{name} wasn't saved") }

// Each file whose path begins with the prefix, under the rest of its path.
pub fn files_under(prefix: Str) -> Map<Text, List<u8>> {
  var files = Map<Text, List<u8>>()
  for path, contents in main_host().edit_disk(disk => copy disk.files) {
    if path.strip_prefix(prefix) is some(name) { files[name] = contents }
  }

  files
}

pub const supply_stop = "switching: stopped at a step that would connect a supply to ground\n"
pub const permit_stop = "switching: stopped at a step that breaks the permit rules\n"

pub fn refusal(message: Str) -> CommandResult {
  CommandResult { exit_code: 2, stderr: "switching: {message}\n" }
}

// The last entry that's printed for a sheet, which the permit rules have to stop.
pub fn permit_stop_in(text: Str) -> Text {
  var entry = ""
  with_sheet(text, () => {
    ran = run_command("in")
    expect ran.exit_code == 1 and ran.stderr == permit_stop
    entry = ran.stdout.split_text("\n\n").last() else panic("nothing was printed")
  })

  entry
}
