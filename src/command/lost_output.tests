// Output that's lost, because the disk fails or the words can't be printed.
import system { FsError }
import server/scenarios {
  CommandResult, main_host, read_file, run_command, start_command, write_file,
}
import ../farms
import ../main { FailingPrint, files_under, saved, supply_stop, with_sheet }
import ./samples { ring_farm, safe_steps, unsafe_steps }

with scenarios

// How a run ended, and all the files that it left.
data Aftermath { ran: CommandResult = CommandResult {}, files: Map<Text, List<u8>> = Map() }

// The run begins with an earlier one's panels in its folder.
fn aftermath(
  text: Str,
  arguments: Str,
  failing: FailingPrint? = none,
  failing_change: Int? = none,
) -> Aftermath {
  var found = Aftermath {}
  with_sheet(text, failing, () => {
    for name in ["out/step-00.svg", "out/step-99.svg"] { write_file(name, "old") }
    if failing_change is some(change) {
      main_host().edit_disk(disk => disk.failing_changes = [change])
    }

    found = Aftermath { ran: run_command(arguments), files: files_under("") }
  })

  found
}

// What's printed before the write with this number. The title and each entry take one each.
fn printed_before(write: Size, whole: Str) -> Text {
  if write == 0 {
    ""
  } else {
    whole.split_text("\n\n").list().first_items(write).join("\n\n") + "\n"
  }
}

fn expect_same_panels(text: Str, arguments: Str, pick: Size, reason: FsError) {
  good = aftermath(text, arguments)
  number = pick % (good.ran.stdout.count("\n\n") + 1)
  Aftermath { ran, files } = aftermath(text, arguments, FailingPrint { number, reason })
  expect files.keys().sorted() == good.files.keys().sorted() and files == good.files
  expect ran.exit_code == 3 and ran.stdout == printed_before(number, good.ran.stdout)
  expect ran.stderr.starts_with("switching: the output is incomplete: standard output")
  expect ran.stderr.cut('\n').1 == good.ran.stderr
}

test "the sheet itself can't be the output folder" {
  with_sheet(ring_farm, () => { expect run_command("in -o in").exit_code == 3 })
}

test "a folder that can't be made is named, and nothing is printed" {
  with_sheet("bar West\nsource Grid to West\nbreaker Q\nopen Q\n", () => {
    write_file("taken", "not a folder\n")
    ran = run_command("in --out taken")
    expect ran.exit_code == 3 and ran.stdout.is_empty()
    expect ran.stderr.starts_with("switching: the output is incomplete: taken")
  })
}

test "a full disk is reported" {
  with_sheet(ring_farm + "open QA", () => {
    main_host().edit_disk(disk => disk.free_bytes = 100)
    expect run_command("in -o out") == CommandResult {
      exit_code: 3,
      stdout: "Ring\n",
      stderr: "switching: the output is incomplete: out/step-00.svg: the disk is full\n",
    }
  })
}

test "whichever change to the disk fails, that's reported, or else the panels are all right" {
  with_sheet(ring_farm + "open QA\nopen QB\nopen SA", () => {
    names = List.filled_by(4, number => "out/step-0{number}.svg")
    write_file("short", ring_farm + "close GA\nopen QB")
    expect run_command("short -o out").exit_code == 1
    expected = names.map(name => read_file(name))
    expect run_command("in -o out").exit_code == 0

    failing = each(0..20)
    main_host().edit_disk(disk => disk.failing_changes = [failing])
    ran = run_command("short -o out")
    if ran.exit_code == 3 {
      expect ran.stderr.starts_with("switching: the output is incomplete: out")
    } else {
      expect ran.exit_code == 1 and names.map(name => read_file(name)) == expected
    }
  })
}

test "a reader that leaves costs no panel, and doesn't hide a stop" {
  with_sheet(ring_farm + unsafe_steps, () => {
    names = List.filled_by(4, number => "step-0{number}.svg")
    expect run_command("in -o out").exit_code == 1
    before = names.map(saved)

    command = start_command("in -o out")
    command.close_output()
    expect command.wait_for_exit(1s) == 3
    expect names.map(name => read_file("out/{name}") else "missing") == before
    expect command.stderr()
      == "switching: the output is incomplete: standard output: it's closed\n" + supply_stop
  })
}

test "whichever print fails, the same panels are saved, no more is printed, and that's reported" {
  text = ring_farm + each(safe_steps, unsafe_steps)
  expect_same_panels(text, each("in -o out", "in -o out --whole"), each(0..5), :closed)
}

test "a failed print costs no panel, on any farm and for any reason" (
  seed: u64,
  pick: u8,
  reason: FsError,
) {
  if reason == :canceled { return }  // A port never fails with this.
  expect_same_panels(farms.busy_plan(seed).safe_farm().text, "in -o out", pick, reason)
}

test "the permits still in force are printed last, and the loss of that line is reported" {
  text = ring_farm + safe_steps + "\npermit P2 at A1\npermit P1 at GA"
  expect aftermath(text, "in").ran.stdout.ends_with("GA.\n\nPermits still in force: P2, P1.\n")
  expect_same_panels(text, "in -o out", each(0..8), :closed)
}

test "without --out, the run ends at the print that fails" {
  (text, number) = (ring_farm + each(safe_steps, unsafe_steps), each(0..5))
  expect aftermath(text, "in", FailingPrint { number }).ran == CommandResult {
    exit_code: 3,
    stdout: printed_before(number, aftermath(text, "in").ran.stdout),
    stderr: "switching: the output is incomplete: standard output: it's closed\n",
  }
}

test "a failed change to the disk ends the run in the same way, even if printing had failed" {
  change = each(0..20)
  alone = aftermath(ring_farm + unsafe_steps, "in -o out", failing_change: change)
  both =
    aftermath(ring_farm + unsafe_steps, "in -o out", FailingPrint { number: each(0..5) }, change)
  expect both.ran.exit_code == 3 and both.files == alone.files
  if alone.ran.exit_code == 3 {
    expect both.ran.stderr == alone.ran.stderr and both.ran.stderr.count("\n") == 1
    expect both.ran.stderr.starts_with("switching: the output is incomplete: out")
  }
}
