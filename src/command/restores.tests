// The steps that a `restore` line stands for, and how permits stop them.
import server/scenarios { CommandResult, run_command, write_file }
import ../main { files_under, permit_stop, permit_stop_in, supply_stop, with_sheet }
import ./samples { one_string, repair_farm, restore_farm, restore_start, spare_string }

with scenarios

test "a restore reverses each step, last first, and its note goes on the first of them" {
  steps = """
    open QA
    open SA1
    open SA2
    close GA1: Prove it dead first.
    close GA2
    close QA
    close LAB
    restore: The crew is clear.
    """

  with_sheet(restore_farm + steps, () => {
    expect run_command("in --out panels") == CommandResult {
      stdout: restore_start + """

        Step 1 of 14: Open breaker QA
          Now isolated: A1, cable SA1/SA2, A2.

        Step 2 of 14: Open switch SA1
          No section changes state.

        Step 3 of 14: Open switch SA2
          No section changes state.

        Step 4 of 14: Close ground switch GA1
          Prove it dead first.
          Now grounded: cable SA1/SA2.

        Step 5 of 14: Close ground switch GA2
          No section changes state.

        Step 6 of 14: Close breaker QA
          Now live: A1.

        Step 7 of 14: Close switch LAB
          Now live: A2.

        Step 8 of 14: Open switch LAB
          Undoes step 7. The crew is clear.
          Now isolated: A2.

        Step 9 of 14: Open breaker QA
          Undoes step 6.
          Now isolated: A1.

        Step 10 of 14: Open ground switch GA2
          Undoes step 5.
          No section changes state.

        Step 11 of 14: Open ground switch GA1
          Undoes step 4.
          Now isolated: cable SA1/SA2.

        Step 12 of 14: Close switch SA2
          Undoes step 3.
          No section changes state.

        Step 13 of 14: Close switch SA1
          Undoes step 2.
          No section changes state.

        Step 14 of 14: Close breaker QA
          Undoes step 1.
          Now live: A1, cable SA1/SA2, A2.

        """,
    }
  })
}

test "a step that found its switch in position isn't reversed" {
  steps = """
    close QA
    open QA
    open QA
    open LAB
    open SA1
    restore
    """

  with_sheet(restore_farm + steps, () => {
    expect run_command("in") == CommandResult {
      stdout: restore_start + """

        Step 1 of 7: Close breaker QA
          QA is already closed, so nothing changes.

        Step 2 of 7: Open breaker QA
          Now isolated: A1, cable SA1/SA2, A2.

        Step 3 of 7: Open breaker QA
          QA is already open, so nothing changes.

        Step 4 of 7: Open switch LAB
          LAB is already open, so nothing changes.

        Step 5 of 7: Open switch SA1
          No section changes state.

        Step 6 of 7: Close switch SA1
          Undoes step 5.
          No section changes state.

        Step 7 of 7: Close breaker QA
          Undoes step 2.
          Now live: A1, cable SA1/SA2, A2.

        """,
    }
  })
}

test "a restore goes back to the one before it, and more steps may follow" {
  steps = """
    open QA
    restore
    close LAB
    open SA2
    restore:  Back to  normal: done.
    open QB
    """

  with_sheet(restore_farm + steps, () => {
    expect run_command("in") == CommandResult {
      stdout: restore_start + """

        Step 1 of 7: Open breaker QA
          Now isolated: A1, cable SA1/SA2, A2.

        Step 2 of 7: Close breaker QA
          Undoes step 1.
          Now live: A1, cable SA1/SA2, A2.

        Step 3 of 7: Close switch LAB
          No section changes state.

        Step 4 of 7: Open switch SA2
          No section changes state.

        Step 5 of 7: Close switch SA2
          Undoes step 4. Back to normal: done.
          No section changes state.

        Step 6 of 7: Open switch LAB
          Undoes step 3.
          No section changes state.

        Step 7 of 7: Open breaker QB
          Now isolated: B1.

        """,
    }
  })
}

test "a restore can close a ground switch, and a switch may be named `restore`" {
  text = """
    title Spare string
    bar West
    source Grid to West
    string A from West
      breaker QA open
      ground GA closed
      turbine A1
      switch restore
      turbine A2
    open GA
    close QA
    open restore
    restore
    """

  with_sheet(text, () => {
    expect run_command("in") == CommandResult {
      stdout: """
        Spare string

        Starting state
          Sections: 1 live, 0 isolated, 2 grounded.
          Open points: QA.
          Closed ground switches: GA.

        Step 1 of 6: Open ground switch GA
          Now isolated: A1, A2.

        Step 2 of 6: Close breaker QA
          Now live: A1, A2.

        Step 3 of 6: Open switch restore
          Now isolated: A2.

        Step 4 of 6: Close switch restore
          Undoes step 3.
          Now live: A2.

        Step 5 of 6: Open breaker QA
          Undoes step 2.
          Now isolated: A1, A2.

        Step 6 of 6: Close ground switch GA
          Undoes step 1.
          Now grounded: A1, A2.

        """,
    }
  })
}

test "a restore's steps are counted even if the sequence stops before them" {
  steps = """
    open SA1
    close LAB
    close GA1
    restore
    """

  with_sheet(restore_farm + steps, () => {
    expect run_command("in") == CommandResult {
      exit_code: 1,
      stderr: supply_stop,
      stdout: restore_start + """

        Step 1 of 6: Open switch SA1
          Now isolated: cable SA1/SA2, A2.

        Step 2 of 6: Close switch LAB
          Now live: cable SA1/SA2, A2.

        Step 3 of 6: Close ground switch GA1
          STOP: this would connect source Grid to ground through GA1, by way of Q1, QB, LAB, SA2.
          GA1 stays open, and the sequence ends here.

        """,
    }
  })
}

test "a restore prints and saves just what its steps would if they were written out" {
  steps = "open SA1\nclose GA1\npermit P1 at A2\n" + each("cancel P1", "open QB") + "\n"
  by_hand = if steps.contains("QB") {
    "close QB: Undoes step 4. All clear.\nopen GA1: Undoes step 2.\nclose SA1: Undoes step 1."
  } else {
    "open GA1: Undoes step 2. All clear.\nclose SA1: Undoes step 1."
  }

  option = each("", "--whole")
  with_sheet(repair_farm + steps + "restore: All clear.", () => {
    ran = run_command("in -o out {option}")
    panels = files_under("out/")
    expect panels.has("step-06.svg") and not panels.has("step-07.svg")

    write_file("in", repair_farm + steps + by_hand)
    expect run_command("in -o by-hand {option}") == ran and files_under("by-hand/") == panels
  })
}

test "a permit's issue and its cancellation aren't reversed" {
  steps = """
    open QA
    close GA1
    permit P1 at GA1
    cancel P1
    restore
    """

  with_sheet(restore_farm + steps, () => {
    expect run_command("in") == CommandResult {
      stdout: restore_start + """

        Step 1 of 6: Open breaker QA
          Now isolated: A1, cable SA1/SA2, A2.

        Step 2 of 6: Close ground switch GA1
          Now grounded: A1, cable SA1/SA2, A2.

        Step 3 of 6: Issue permit P1
          Work area: cable SA1/SA2.
          Locked open: QA, LAB.
          Locked closed: GA1.

        Step 4 of 6: Cancel permit P1
          Unlocked: QA, GA1, LAB.

        Step 5 of 6: Open ground switch GA1
          Undoes step 2.
          Now isolated: A1, cable SA1/SA2, A2.

        Step 6 of 6: Close breaker QA
          Undoes step 1.
          Now live: A1, cable SA1/SA2, A2.

        """,
    }
  })
}

test "a restore undoes the steps that it can before a lock stops it" {
  text = one_string
    + spare_string
    + "open QA\nclose GA\npermit P1 at A1\nclose SC\nrestore: The permit is still out."

  with_sheet(text, () => {
    expect run_command("in --out out") == CommandResult {
      exit_code: 1,
      stderr: permit_stop,
      stdout: """
        Switching sheet

        Starting state
          Sections: 2 live, 1 isolated, 1 grounded.
          Open points: QC, SC.
          Closed ground switches: GC.

        Step 1 of 7: Open breaker QA
          Now isolated: A1.

        Step 2 of 7: Close ground switch GA
          Now grounded: A1.

        Step 3 of 7: Issue permit P1
          Work area: A1.
          Locked open: QA.
          Locked closed: GA.

        Step 4 of 7: Close switch SC
          Now grounded: C1.

        Step 5 of 7: Open switch SC
          Undoes step 4. The permit is still out.
          Now isolated: C1.

        Step 6 of 7: Open ground switch GA
          Undoes step 2.
          STOP: GA is locked under P1.
          GA stays closed, and the sequence ends here.

        """,
    }
  })
}

test "a restore stops at a locked switch, and cancels no permit" {
  expect permit_stop_in(repair_farm + "open SA1\nclose GA1\npermit P1 at A2\nopen QB\nrestore")
    == """
      Step 6 of 7: Open ground switch GA1
        Undoes step 2.
        STOP: GA1 is locked under P1.
        GA1 stays closed, and the sequence ends here.

      """
}

test "a restore stops before it takes the ground off the work" {
  text = one_string + spare_string + "close SC\npermit P1 at C1\nrestore"

  with_sheet(text, () => {
    expect run_command("in") == CommandResult {
      exit_code: 1,
      stderr: permit_stop,
      stdout: """
        Switching sheet

        Starting state
          Sections: 2 live, 1 isolated, 1 grounded.
          Open points: QC, SC.
          Closed ground switches: GC.

        Step 1 of 3: Close switch SC
          Now grounded: C1.

        Step 2 of 3: Issue permit P1
          Work area: C1.
          Locked open: QC.
          Locked closed: GC.

        Step 3 of 3: Open switch SC
          Undoes step 1.
          STOP: this would take the ground off the work under P1.
          SC stays closed, and the sequence ends here.

        """,
    }
  })
}

test "a restore stops at the switch that a crew is working on" {
  steps = spare_string + "ground GD closed\nclose SC\npermit P1 at SC\nrestore"
  expect permit_stop_in(repair_farm + steps)
    .contains("Undoes step 1.\n  STOP: SC is locked under P1.\n  SC stays closed,")
}

test "a permit that isn't in a restore's way stays in force" {
  text = one_string + spare_string + "permit P1 at GC\nopen QA\nrestore"

  with_sheet(text, () => {
    expect run_command("in") == CommandResult {
      stdout: """
        Switching sheet

        Starting state
          Sections: 2 live, 1 isolated, 1 grounded.
          Open points: QC, SC.
          Closed ground switches: GC.

        Step 1 of 3: Issue permit P1
          Work area: cable QC/SC.
          Locked open: QC, SC.
          Locked closed: GC.

        Step 2 of 3: Open breaker QA
          Now isolated: A1.

        Step 3 of 3: Close breaker QA
          Undoes step 2.
          Now live: A1.

        Permits still in force: P1.

        """,
    }
  })
}
