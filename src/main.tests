// Runs the real main on a simulated machine, for the tests in command/, which has a file for each
// subject.
import system { FsError }
import server/scenarios { CommandResult, main_host, read_file, run_command }
import ./command/samples { one_string, ring_farm, ring_start, unsafe_steps }

with scenarios

// Which write to standard output fails, counting from 0.
pub data FailingPrint { number: Size, reason: FsError = :closed }

// Standard output, where at most one write fails. So anything that's printed after it would show.
type FlakyOutput { failing: FailingPrint?, writes: Size = 0 }

FlakyOutput is Stdout {
  fn write(edit self, _data: [u8]) { panic("a buffered write can't report its failure") }
  fn flush(edit self) -> Stdout.flush { :done }

  fn write_unbuffered(edit self, data: [u8], more_ms: Int) -> Stdout.write_unbuffered {
    @writes += 1
    if @failing is some(print) and print.number == @writes - 1 { return :failed(print.reason) }
    Stdout.write_unbuffered(data, more_ms)
  }
}

// Runs `scene` on a new machine, which has the sheet in a file named "in".
pub fn with_sheet(text: Str, failing: FailingPrint? = none, scene: fn()) {
  scenarios.run(
    () => with Stdout = FlakyOutput { failing } { main() },
    autostart: false,
    files: [("in", text.bytes)],
    scene: scene,
  )
}

pub fn saved(name: Str) -> Text { read_file("out/{name}") else panic("{name} wasn't saved") }

// Each file whose path begins with the prefix, under the rest of its path.
pub fn files_under(prefix: Str) -> Map<Text, List<u8>> {
  var files = Map<Text, List<u8>>()
  for path, contents in main_host().edit_disk(disk => copy disk.files) {
    if path.strip_prefix(prefix) is some(name) { files[name] = contents }
  }

  files
}

pub const supply_stop = "switching: stopped at a step that would connect a supply to ground\n"
pub const permit_stop = "switching: stopped at a step that breaks the permit rules\n"

pub fn refusal(message: Str) -> CommandResult {
  CommandResult { exit_code: 2, stderr: "switching: {message}\n" }
}

// The last entry that's printed for a sheet, which the permit rules have to stop.
pub fn permit_stop_in(text: Str) -> Text {
  var entry = ""
  with_sheet(text, () => {
    ran = run_command("in")
    expect ran.exit_code == 1 and ran.stderr == permit_stop
    entry = ran.stdout.split_text("\n\n").last() else panic("nothing was printed")
  })

  entry
}

test "a safe sequence is printed to its end" {
  with_sheet(ring_farm + "open QA: Tell control.\nopen SA\nclose GA\nclose L\nclose L", () => {
    expect run_command("in") == CommandResult {
      stdout: ring_start + """

        Step 1 of 5: Open breaker QA
          Tell control.
          Now isolated: A1, cable SA/L.

        Step 2 of 5: Open switch SA
          No section changes state.

        Step 3 of 5: Close ground switch GA
          Now grounded: A1.

        Step 4 of 5: Close switch L
          Now live: cable SA/L.

        Step 5 of 5: Close switch L
          L is already closed, so nothing changes.

        """,
    }
  })
}

test "grounding a string that's fed through its backup link stops the sequence" {
  with_sheet(ring_farm + unsafe_steps, () => {
    expect run_command("in") == CommandResult {
      exit_code: 1,
      stderr: supply_stop,
      stdout: ring_start + """

        Step 1 of 4: Close switch L
          No section changes state.

        Step 2 of 4: Open breaker QA
          No section changes state.

        Step 3 of 4: Close ground switch GA
          STOP: this would connect source Grid to ground through GA, by way of QB, L, SA.
          GA stays open, and the sequence ends here.

        """,
    }
  })
}

test "a ground doesn't pass through a transformer" {
  text = """
    title Both sides of a transformer
    bar West
    source Grid to West
    breaker QH
    ground GH
    transformer T1
    ground GL
    breaker QL
    open QL
    open QH
    close GH
    close GL
    """

  with_sheet(text, () => {
    expect run_command("in") == CommandResult {
      stdout: """
        Both sides of a transformer

        Starting state
          Sections: 4 live, 0 isolated, 0 grounded.
          Open points: none.
          Closed ground switches: none.

        Step 1 of 4: Open breaker QL
          Now isolated: bar West.

        Step 2 of 4: Open breaker QH
          Now isolated: cable QH/T1, cable T1/QL.

        Step 3 of 4: Close ground switch GH
          Now grounded: cable QH/T1.

        Step 4 of 4: Close ground switch GL
          Now grounded: cable T1/QL.

        """,
    }
  })
}

test "supply passes backward through a transformer" {
  text = """
    title Supply goes back through a transformer
    bar West
    source Grid to West
    breaker QH
    ground GH
    transformer T1
    breaker QL
    source Diesel to West
    breaker QD open
    open QH
    close GH
    close QD
    """

  with_sheet(text, () => {
    expect run_command("in") == CommandResult {
      exit_code: 1,
      stderr: supply_stop,
      stdout: """
        Supply goes back through a transformer

        Starting state
          Sections: 5 live, 0 isolated, 0 grounded.
          Open points: QD.
          Closed ground switches: none.

        Step 1 of 3: Open breaker QH
          Now isolated: bar West, cable QH/T1, cable T1/QL.

        Step 2 of 3: Close ground switch GH
          Now grounded: cable QH/T1.

        Step 3 of 3: Close breaker QD
          STOP: this would connect source Diesel to ground through GH, by way of QD, QL, T1.
          QD stays open, and the sequence ends here.

        """,
    }
  })
}

test "a turbine isn't a source" {
  text = "title Turbines are not sources\n{one_string}turbine A2\nopen QA\nclose GA"

  with_sheet(text, () => {
    expect run_command("in") == CommandResult {
      stdout: """
        Turbines are not sources

        Starting state
          Sections: 2 live, 0 isolated, 0 grounded.
          Open points: none.
          Closed ground switches: none.

        Step 1 of 2: Open breaker QA
          Now isolated: A1, A2.

        Step 2 of 2: Close ground switch GA
          Now grounded: A1, A2.

        """,
    }
  })
}

test "the help mentions every kind of stop" {
  with_sheet("", () => {
    help = run_command("--help").stdout.words().list().join(" ")
    for stop in [
      "ground a supply",
      "move a locked switch",
      "take the ground off a permit's work area",
      "issue a permit for a work area that isn't all grounded",
    ] {
      expect help.contains(stop)
    }
  })
}
