// Sheets that are refused before any step is played. sheet.tests has each kind of mistake.
import server/scenarios { CommandResult, run_command, write_file }
import ../main { refusal, saved, with_sheet }
import ./samples {
  backup_string, one_string, repair_farm, restore_farm, ring_farm, spare_string, two_bar_farm,
}

with scenarios

test "a sheet that can't be used is refused before anything is printed" {
  with_sheet(ring_farm + "open QA\nopen QC", () => {
    expect run_command("in") == refusal("in:15: nothing above this line is named QC")
    expect run_command("missing") == refusal("missing: no such file or folder")
    write_file("in", "")
    expect run_command("in") == refusal("in: the sheet has no bar")
    write_file("in", ring_farm.replace("ground GA", "ground GA closed"))
    expect run_command("in") == refusal(
      "in: the starting positions connect source Grid to ground through GA, by way of QA"
    )
  })
}

test "a sheet that's refused leaves an earlier run's panels as they were" {
  with_sheet(ring_farm + "open QA", () => {
    expect run_command("in -o out").exit_code == 0
    before = ["step-00.svg", "step-01.svg"].map(saved)
    for text in [ring_farm + "open QC", ring_farm.replace("ground GA", "ground GA closed")] {
      write_file("in", text)
      ran = run_command("in -o out")
      expect ran.exit_code == 2 and ran.stdout.is_empty()
      expect ["step-00.svg", "step-01.svg"].map(saved) == before
    }
  })
}

test "starting positions that ground a supply are refused before the folder is made" {
  with_sheet(two_bar_farm.replace("ground GA", "ground GA closed") + "open QA\n", () => {
    expect run_command("in --out out") == refusal(
      "in: the starting positions connect source North to ground through GA, by way of QN, QA"
    )

    // If the folder had been made, reading it as a sheet would fail in another way.
    expect run_command("out") == refusal("out: no such file or folder")
  })
}

test "a sheet that has a panel's name is refused and left as it was, even beside real panels" {
  text = one_string + spare_string + "open QA\n"
  name = each("step-01.svg", "step-09.svg")
  with_sheet(text, () => {
    if each(false, true) { expect run_command("in --out out").exit_code == 0 }
    write_file("out/{name}", text)
    expect run_command("out/{name} --out out") == refusal("a panel would replace out/{name}")
    expect saved(name) == text
  })
}

test "a link switch whose name was left out is refused, even with capitals" {
  text = "{one_string}switch SA\nturbine A2\n{backup_string}"

  with_sheet(text + "switch Open\nopen QA\n", () => {
    expect run_command("in") == refusal("in:13: expected a name before `Open`")
    write_file("in", text + "switch LAB open\nground CLOSED\nopen QA\n")
    expect run_command("in") == refusal("in:14: expected a name before `CLOSED`")
  })
}

test "a turbine, or a switch whose position follows, may be named Open or Closed" {
  with_sheet(
    "bar W\nsource Grid to W\nstring A from W\nswitch Open open\nturbine Closed\nclose Open\n",
    () => {
      expect run_command("in") == CommandResult {
        stdout: """
          Switching sheet

          Starting state
            Sections: 1 live, 1 isolated, 0 grounded.
            Open points: Open.
            Closed ground switches: none.

          Step 1 of 1: Close switch Open
            Now live: Closed.

          """,
      }
    },
  )
}

test "cancelling a permit twice is a mistake in the sheet" {
  with_sheet(repair_farm + "open SA1\nclose GA1\npermit P1 at GA1\ncancel P1\ncancel P1\n", () => {
    expect run_command("in") == refusal("in:21: P1 is already cancelled")
  })
}

test "a restore with nothing to reverse, or with more than a note, is a mistake" {
  with_sheet(restore_farm + "open QA\nrestore\nclose QA\nrestore\n", () => {
    expect run_command("in") == refusal("in:21: there's nothing to restore")
    write_file("in", restore_farm + "open QA\nrestore QA\n")
    expect run_command("in") == refusal("in:19: expected `restore` or `restore: NOTE`")
  })
}

test "a restore with nothing to reverse is a mistake even after a step that would stop" {
  with_sheet(ring_farm + "close GA\nrestore\nrestore", () => {
    expect run_command("in") == refusal("in:16: there's nothing to restore")
  })
}
