// Opening and closing switches: the states that follow, and the stop for grounding a supply.
import server/scenarios { CommandResult, run_command }
import ../main { supply_stop, with_sheet }
import ./samples { one_string, ring_farm, ring_start, unsafe_steps }

with scenarios

test "a safe sequence is printed to its end" {
  with_sheet(ring_farm + "open QA: Tell control.\nopen SA\nclose GA\nclose L\nclose L", () => {
    expect run_command("in") == CommandResult {
      stdout: ring_start + """

        Step 1 of 5: Open breaker QA
          Tell control.
          Now isolated: A1, cable SA/L.

        Step 2 of 5: Open switch SA
          No section changes state.

        Step 3 of 5: Close ground switch GA
          Now grounded: A1.

        Step 4 of 5: Close switch L
          Now live: cable SA/L.

        Step 5 of 5: Close switch L
          L is already closed, so nothing changes.

        """,
    }
  })
}

test "grounding a string that's fed through its backup link stops the sequence" {
  with_sheet(ring_farm + unsafe_steps, () => {
    expect run_command("in") == CommandResult {
      exit_code: 1,
      stderr: supply_stop,
      stdout: ring_start + """

        Step 1 of 4: Close switch L
          No section changes state.

        Step 2 of 4: Open breaker QA
          No section changes state.

        Step 3 of 4: Close ground switch GA
          STOP: this would connect source Grid to ground through GA, by way of QB, L, SA.
          GA stays open, and the sequence ends here.

        """,
    }
  })
}

test "a ground doesn't pass through a transformer" {
  text = """
    title Both sides of a transformer
    bar West
    source Grid to West
    breaker QH
    ground GH
    transformer T1
    ground GL
    breaker QL
    open QL
    open QH
    close GH
    close GL
    """

  with_sheet(text, () => {
    expect run_command("in") == CommandResult {
      stdout: """
        Both sides of a transformer

        Starting state
          Sections: 4 live, 0 isolated, 0 grounded.
          Open points: none.
          Closed ground switches: none.

        Step 1 of 4: Open breaker QL
          Now isolated: bar West.

        Step 2 of 4: Open breaker QH
          Now isolated: cable QH/T1, cable T1/QL.

        Step 3 of 4: Close ground switch GH
          Now grounded: cable QH/T1.

        Step 4 of 4: Close ground switch GL
          Now grounded: cable T1/QL.

        """,
    }
  })
}

test "supply passes backward through a transformer" {
  text = """
    title Supply goes back through a transformer
    bar West
    source Grid to West
    breaker QH
    ground GH
    transformer T1
    breaker QL
    source Diesel to West
    breaker QD open
    open QH
    close GH
    close QD
    """

  with_sheet(text, () => {
    expect run_command("in") == CommandResult {
      exit_code: 1,
      stderr: supply_stop,
      stdout: """
        Supply goes back through a transformer

        Starting state
          Sections: 5 live, 0 isolated, 0 grounded.
          Open points: QD.
          Closed ground switches: none.

        Step 1 of 3: Open breaker QH
          Now isolated: bar West, cable QH/T1, cable T1/QL.

        Step 2 of 3: Close ground switch GH
          Now grounded: cable QH/T1.

        Step 3 of 3: Close breaker QD
          STOP: this would connect source Diesel to ground through GH, by way of QD, QL, T1.
          QD stays open, and the sequence ends here.

        """,
    }
  })
}

test "a turbine isn't a source" {
  text = "title Turbines are not sources\n{one_string}turbine A2\nopen QA\nclose GA"

  with_sheet(text, () => {
    expect run_command("in") == CommandResult {
      stdout: """
        Turbines are not sources

        Starting state
          Sections: 2 live, 0 isolated, 0 grounded.
          Open points: none.
          Closed ground switches: none.

        Step 1 of 2: Open breaker QA
          Now isolated: A1, A2.

        Step 2 of 2: Close ground switch GA
          Now grounded: A1, A2.

        """,
    }
  })
}

test "the help mentions every kind of stop" {
  with_sheet("", () => {
    help = run_command("--help").stdout.words().list().join(" ")
    for stop in [
      "ground a supply",
      "move a locked switch",
      "take the ground off a permit's work area",
      "issue a permit for a work area that isn't all grounded",
    ] {
      expect help.contains(stop)
    }
  })
}
