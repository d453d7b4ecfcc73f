// Permits to work: when one is issued, what it locks, and the steps that it stops.
import server/scenarios { CommandResult, run_command }
import ../main { permit_stop, permit_stop_in, supply_stop, with_sheet }
import ./samples { repair_farm, repair_start, split_string }

with scenarios

const transformer_farm = """
  title Transformer work
  bar West
  source Grid to West
    breaker Q1
    ground GH
    transformer T1
    ground GL
  string A from West
    breaker QA
    turbine A1
  string B from West
    breaker QB
    turbine B1

  """

const transformer_start = """
  Transformer work

  Starting state
    Sections: 5 live, 0 isolated, 0 grounded.
    Open points: none.
    Closed ground switches: none.

  """

test "a permit isn't issued for a work area that's live or only isolated" {
  steps = """
    open SA1
    permit P1 at SA1
    close GA1
    """

  with_sheet(repair_farm + steps, () => {
    expect run_command("in") == CommandResult {
      exit_code: 1,
      stderr: permit_stop,
      stdout: repair_start + """

        Step 1 of 3: Open switch SA1
          Now isolated: cable SA1/SA2, A2.

        Step 2 of 3: Issue permit P1
          STOP: the work area isn't grounded.
          Live: A1.
          Isolated: cable SA1/SA2.
          Permit P1 isn't issued, and the sequence ends here.

        """,
    }
  })
}

test "a permit's zone goes through a transformer, but its ground doesn't" {
  steps = """
    open Q1
    open QA
    close GH
    permit P1 at GH: The zone goes on past the transformer.
    permit P2 at T1
    """

  with_sheet(transformer_farm + steps, () => {
    expect run_command("in --out panels") == CommandResult {
      exit_code: 1,
      stderr: permit_stop,
      stdout: transformer_start + """

        Step 1 of 5: Open breaker Q1
          Now isolated: bar West, cable Q1/T1, A1, B1.

        Step 2 of 5: Open breaker QA
          No section changes state.

        Step 3 of 5: Close ground switch GH
          Now grounded: cable Q1/T1.

        Step 4 of 5: Issue permit P1
          The zone goes on past the transformer.
          Work area: cable Q1/T1.
          Locked open: Q1, QA.
          Locked closed: GH.

        Step 5 of 5: Issue permit P2
          STOP: the work area isn't grounded.
          Isolated: bar West.
          Permit P2 isn't issued, and the sequence ends here.

        """,
    }
  })
}

test "other work goes on under a permit, and its switches are free once it's cancelled" {
  steps = """
    open SA1
    open SA2
    close GA1
    close GA2
    close LAB
    permit P1 at GA1: Joint the cable.
    open SA1: Check the lock.
    open QA
    cancel P1: The crew is clear.
    open GA1
    open GA2
    close SA1
    """

  with_sheet(repair_farm + steps, () => {
    expect run_command("in --out panels") == CommandResult {
      stdout: repair_start + """

        Step 1 of 12: Open switch SA1
          Now isolated: cable SA1/SA2, A2.

        Step 2 of 12: Open switch SA2
          No section changes state.

        Step 3 of 12: Close ground switch GA1
          Now grounded: cable SA1/SA2.

        Step 4 of 12: Close ground switch GA2
          No section changes state.

        Step 5 of 12: Close switch LAB
          Now live: A2.

        Step 6 of 12: Issue permit P1
          Joint the cable.
          Work area: cable SA1/SA2.
          Locked open: SA1, SA2.
          Locked closed: GA1, GA2.

        Step 7 of 12: Open switch SA1
          Check the lock.
          SA1 is already open, so nothing changes.

        Step 8 of 12: Open breaker QA
          Now isolated: A1.

        Step 9 of 12: Cancel permit P1
          The crew is clear.
          Unlocked: SA1, GA1, GA2, SA2.

        Step 10 of 12: Open ground switch GA1
          No section changes state.

        Step 11 of 12: Open ground switch GA2
          Now isolated: cable SA1/SA2.

        Step 12 of 12: Close switch SA1
          No section changes state.

        """,
    }
  })
}

test "permits on a transformer and a bar overlap, and those left in force are named" {
  steps = """
    open Q1
    open QA
    open QB
    close GH
    close GL
    permit P1 at T1
    permit P2 at West
    cancel P1
    permit P3 at GL
    """

  with_sheet(transformer_farm + steps, () => {
    expect run_command("in --out panels") == CommandResult {
      stdout: transformer_start + """

        Step 1 of 9: Open breaker Q1
          Now isolated: bar West, cable Q1/T1, A1, B1.

        Step 2 of 9: Open breaker QA
          No section changes state.

        Step 3 of 9: Open breaker QB
          No section changes state.

        Step 4 of 9: Close ground switch GH
          Now grounded: cable Q1/T1.

        Step 5 of 9: Close ground switch GL
          Now grounded: bar West.

        Step 6 of 9: Issue permit P1
          Work area: bar West, cable Q1/T1.
          Locked open: Q1, QA, QB.
          Locked closed: GH, GL.

        Step 7 of 9: Issue permit P2
          Work area: bar West.
          Locked open: Q1, QA, QB.
          Locked closed: GH, GL.

        Step 8 of 9: Cancel permit P1
          Still locked: Q1, GH, GL, QA, QB.

        Step 9 of 9: Issue permit P3
          Work area: bar West.
          Locked open: Q1, QA, QB.
          Locked closed: GH, GL.

        Permits still in force: P2, P3.

        """,
    }
  })
}

test "a crew's grounds can't be taken off to make its cable live" {
  repair = "open SA1\nopen SA2\nclose GA1\nclose GA2\nclose LAB\npermit P1 at GA1\n"
  expect permit_stop_in(repair_farm + repair + "open GA1\nopen GA2\nclose SA2") == """
    Step 7 of 9: Open ground switch GA1
      STOP: GA1 is locked under P1.
      GA1 stays closed, and the sequence ends here.

    """
}

test "a lock holds even if the far side is dead" {
  expect permit_stop_in(repair_farm + "open QA\nopen SA1\nclose GA1\npermit P1 at A2\nclose SA1")
    .contains("STOP: SA1 is locked under P1.\n  SA1 stays open,")
}

test "a permit's locks are fixed at its issue, and hold even if another ground stays on" {
  steps = """
    open SA1
    open SA2
    close GA1
    permit P1 at GA1
    close GA2: An extra ground, which isn't locked.
    open GA2
    close GA2
    permit P2 at GA2
    cancel P2
    open GA1: GA2 is still on.
    """

  with_sheet(repair_farm + steps, () => {
    expect run_command("in") == CommandResult {
      exit_code: 1,
      stderr: permit_stop,
      stdout: repair_start + """

        Step 1 of 10: Open switch SA1
          Now isolated: cable SA1/SA2, A2.

        Step 2 of 10: Open switch SA2
          No section changes state.

        Step 3 of 10: Close ground switch GA1
          Now grounded: cable SA1/SA2.

        Step 4 of 10: Issue permit P1
          Work area: cable SA1/SA2.
          Locked open: SA1, SA2.
          Locked closed: GA1.

        Step 5 of 10: Close ground switch GA2
          An extra ground, which isn't locked.
          No section changes state.

        Step 6 of 10: Open ground switch GA2
          No section changes state.

        Step 7 of 10: Close ground switch GA2
          No section changes state.

        Step 8 of 10: Issue permit P2
          Work area: cable SA1/SA2.
          Locked open: SA1, SA2.
          Locked closed: GA1, GA2.

        Step 9 of 10: Cancel permit P2
          Unlocked: GA2.
          Still locked: SA1, GA1, SA2.

        Step 10 of 10: Open ground switch GA1
          GA2 is still on.
          STOP: GA1 is locked under P1.
          GA1 stays closed, and the sequence ends here.

        """,
    }
  })
}

test "a lock is reported with its permits in order, in place of a supply to ground" {
  steps = """
    open SA1
    close GA1
    permit P2 at A2
    close GA2
    permit P1 at GA1
    permit P3 at SA2
    cancel P3
    close LAB
    """

  with_sheet(repair_farm + steps, () => {
    expect run_command("in --out panels") == CommandResult {
      exit_code: 1,
      stderr: permit_stop,
      stdout: repair_start + """

        Step 1 of 8: Open switch SA1
          Now isolated: cable SA1/SA2, A2.

        Step 2 of 8: Close ground switch GA1
          Now grounded: cable SA1/SA2, A2.

        Step 3 of 8: Issue permit P2
          Work area: A2.
          Locked open: SA1, LAB.
          Locked closed: GA1.

        Step 4 of 8: Close ground switch GA2
          No section changes state.

        Step 5 of 8: Issue permit P1
          Work area: cable SA1/SA2.
          Locked open: SA1, LAB.
          Locked closed: GA1, GA2.

        Step 6 of 8: Issue permit P3
          Work area: cable SA1/SA2, A2.
          Locked open: SA1, LAB.
          Locked closed: GA1, GA2, SA2.

        Step 7 of 8: Cancel permit P3
          Unlocked: SA2.
          Still locked: SA1, GA1, GA2, LAB.

        Step 8 of 8: Close switch LAB
          STOP: LAB is locked under P2, P1.
          LAB stays open, and the sequence ends here.

        """,
    }
  })
}

test "the switch that a crew is working on can't be operated" {
  text = split_string + """
    open QA
    close GA
    close GB
    permit P at SA
    open SA
    close SA
    """

  with_sheet(text, () => {
    expect run_command("in --out panels") == CommandResult {
      exit_code: 1,
      stderr: permit_stop,
      stdout: """
        Switching sheet

        Starting state
          Sections: 3 live, 0 isolated, 0 grounded.
          Open points: none.
          Closed ground switches: none.

        Step 1 of 6: Open breaker QA
          Now isolated: A1, A2.

        Step 2 of 6: Close ground switch GA
          Now grounded: A1, A2.

        Step 3 of 6: Close ground switch GB
          No section changes state.

        Step 4 of 6: Issue permit P
          Work area: A1, A2.
          Locked open: QA.
          Locked closed: GA, SA, GB.

        Step 5 of 6: Open switch SA
          STOP: SA is locked under P.
          SA stays closed, and the sequence ends here.

        """,
    }
  })
}

test "an open breaker that's worked on is locked until the last permit that holds it ends" {
  text = """
    bar W
    source Grid to W
    breaker QW
    string A from W
    ground GW
    breaker QA
    ground GA
    turbine A1
    open QW
    open QA
    close GW
    close GA
    permit P1 at QA
    permit P2 at A1
    open QA
    cancel P2
    cancel P1
    close QA
    """

  with_sheet(text, () => {
    expect run_command("in --out panels") == CommandResult {
      stdout: """
        Switching sheet

        Starting state
          Sections: 3 live, 0 isolated, 0 grounded.
          Open points: none.
          Closed ground switches: none.

        Step 1 of 10: Open breaker QW
          Now isolated: bar W, A1.

        Step 2 of 10: Open breaker QA
          No section changes state.

        Step 3 of 10: Close ground switch GW
          Now grounded: bar W.

        Step 4 of 10: Close ground switch GA
          Now grounded: A1.

        Step 5 of 10: Issue permit P1
          Work area: bar W, A1.
          Locked open: QW, QA.
          Locked closed: GW, GA.

        Step 6 of 10: Issue permit P2
          Work area: A1.
          Locked open: QA.
          Locked closed: GA.

        Step 7 of 10: Open breaker QA
          QA is already open, so nothing changes.

        Step 8 of 10: Cancel permit P2
          Still locked: QA, GA.

        Step 9 of 10: Cancel permit P1
          Unlocked: QW, GW, QA, GA.

        Step 10 of 10: Close breaker QA
          No section changes state.

        """,
    }
  })
}

test "a switch that isn't locked can't take the ground off the work" {
  steps = """
    open SA1
    close GA1
    permit P1 at A2: Change the tower cable.
    open SA2: A2 is grounded only through this switch.
    cancel P1
    """

  with_sheet(repair_farm + steps, () => {
    expect run_command("in") == CommandResult {
      exit_code: 1,
      stderr: permit_stop,
      stdout: repair_start + """

        Step 1 of 5: Open switch SA1
          Now isolated: cable SA1/SA2, A2.

        Step 2 of 5: Close ground switch GA1
          Now grounded: cable SA1/SA2, A2.

        Step 3 of 5: Issue permit P1
          Change the tower cable.
          Work area: A2.
          Locked open: SA1, LAB.
          Locked closed: GA1.

        Step 4 of 5: Open switch SA2
          A2 is grounded only through this switch.
          STOP: this would take the ground off the work under P1.
          SA2 stays closed, and the sequence ends here.

        """,
    }
  })
}

test "a ground that came after the permits can't be opened once it's all that they have" {
  steps = "open SA1\nclose GA1\npermit P3 at A2\npermit P2 at GA1\npermit P1 at A2\n"
    + "string C from West\nlink A to C\nground GX\nswitch SX open\n"
    + "close GX\nopen SA2\nopen GX"
  expect permit_stop_in(repair_farm + steps)
    .contains("STOP: this would take the ground off the work under P3, P1.\n  GX stays closed,")
}

test "a supply to ground away from the work is reported as that, with a permit in force" {
  steps = "open SA1\nclose GA1\npermit P1 at A2\nstring C from West\nground GX\nclose GX"
  with_sheet(repair_farm + steps, () => {
    ran = run_command("in")
    expect ran.exit_code == 1 and ran.stderr == supply_stop
    expect ran.stdout.ends_with("through GX.\n  GX stays open, and the sequence ends here.\n")
  })
}
