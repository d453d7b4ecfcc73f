// Opening and closing switches: the states that follow, and the stop for grounding a supply.
import server/scenarios { CommandResult, run_command }
import ../main { supply_stop, with_sheet }
import ./samples { one_string, ring_farm, ring_start, two_bar_farm, unsafe_steps }

with scenarios

test "a safe sequence is printed to its end" {
  with_sheet(ring_farm + "open QA: Tell control.\nopen SA\nclose GA\nclose L\nclose L", () => {
    expect run_command("in") == CommandResult {
      stdout: ring_start + """

        Step 1 of 5: Open breaker QA
          Tell control.
          Now isolated: A1, cable SA/L.

        Step 2 of 5: Open switch SA
          No section changes state.

        Step 3 of 5: Close ground switch GA
          Now grounded: A1.

        Step 4 of 5: Close switch L
          Now live: cable SA/L.

        Step 5 of 5: Close switch L
          L is already closed, so nothing changes.

        """,
    }
  })
}

test "two sources may be joined, and either one alone keeps both bars live" {
  text = two_bar_farm + """
    close QT: Both sources are now joined.
    open QN
    open QS
    close QN
    restore
    """

  with_sheet(text, () => {
    expect run_command("in --out out --whole") == CommandResult {
      stdout: """
        Bar transfer

        Starting state
          Sections: 6 live, 0 isolated, 0 grounded.
          Open points: QT.
          Closed ground switches: none.

        Step 1 of 8: Close breaker QT
          Both sources are now joined.
          No section changes state.

        Step 2 of 8: Open breaker QN
          No section changes state.

        Step 3 of 8: Open breaker QS
          Now isolated: bar West, bar East, A1, B1.

        Step 4 of 8: Close breaker QN
          Now live: bar West, bar East, A1, B1.

        Step 5 of 8: Open breaker QN
          Undoes step 4.
          Now isolated: bar West, bar East, A1, B1.

        Step 6 of 8: Close breaker QS
          Undoes step 3.
          Now live: bar West, bar East, A1, B1.

        Step 7 of 8: Close breaker QN
          Undoes step 2.
          No section changes state.

        Step 8 of 8: Open breaker QT
          Undoes step 1.
          No section changes state.

        """,
    }
  })
}

test "a link with no switch is a permanent joint, on a sheet that was saved on Windows" {
  text = "\u{feff}"
    + """
      # Two strings, with their ends jointed.
      bar W
      source Grid to W
      string A from W
      \tbreaker QA
      \tturbine A1
      string B from W
      \tbreaker QB
      \tturbine B1
      link A to B
      string Spare from W
      \tswitch SS

      open QA
      open QB
      open SS

      """.replace("\n", "\r\n")

  with_sheet(text, () => {
    expect run_command("in") == CommandResult {
      stdout: """
        Switching sheet

        Starting state
          Sections: 3 live, 0 isolated, 0 grounded.
          Open points: none.
          Closed ground switches: none.

        Step 1 of 3: Open breaker QA
          No section changes state.

        Step 2 of 3: Open breaker QB
          Now isolated: A1, B1.

        Step 3 of 3: Open switch SS
          Now isolated: cable past SS.

        """,
    }
  })
}

test "grounding a string that's fed through its backup link stops the sequence" {
  with_sheet(ring_farm + unsafe_steps, () => {
    expect run_command("in") == CommandResult {
      exit_code: 1,
      stderr: supply_stop,
      stdout: ring_start + """

        Step 1 of 4: Close switch L
          No section changes state.

        Step 2 of 4: Open breaker QA
          No section changes state.

        Step 3 of 4: Close ground switch GA
          STOP: this would connect source Grid to ground through GA, by way of QB, L, SA.
          GA stays open, and the sequence ends here.

        """,
    }
  })
}

test "a stop that would ground a supply twice names the ground switch that's declared first" {
  text = """
    bar W
    source Grid to W
      breaker Q1
    string A from W
      breaker QA
      switch SA
      ground GA
    string B from W
      breaker QB
      ground GB
      switch SB
    link A to B
      switch L
    open Q1
    close GB
    close GA
    close Q1
    """

  with_sheet(text, () => {
    expect run_command("in --out out") == CommandResult {
      exit_code: 1,
      stderr: supply_stop,
      stdout: """
        Switching sheet

        Starting state
          Sections: 6 live, 0 isolated, 0 grounded.
          Open points: none.
          Closed ground switches: none.

        Step 1 of 4: Open breaker Q1
          Now isolated: bar W, cable QA/SA, cable SA/L, cable QB/SB, cable SB/L.

        Step 2 of 4: Close ground switch GB
          Now grounded: bar W, cable QA/SA, cable SA/L, cable QB/SB, cable SB/L.

        Step 3 of 4: Close ground switch GA
          No section changes state.

        Step 4 of 4: Close breaker Q1
          STOP: this would connect source Grid to ground through GA, by way of Q1, QA, SA.
          Q1 stays open, and the sequence ends here.

        """,
    }
  })
}

test "a ground doesn't pass through a transformer" {
  text = """
    title Both sides of a transformer
    bar West
    source Grid to West
    breaker QH
    ground GH
    transformer T1
    ground GL
    breaker QL
    open QL
    open QH
    close GH
    close GL
    """

  with_sheet(text, () => {
    expect run_command("in") == CommandResult {
      stdout: """
        Both sides of a transformer

        Starting state
          Sections: 4 live, 0 isolated, 0 grounded.
          Open points: none.
          Closed ground switches: none.

        Step 1 of 4: Open breaker QL
          Now isolated: bar West.

        Step 2 of 4: Open breaker QH
          Now isolated: cable QH/T1, cable T1/QL.

        Step 3 of 4: Close ground switch GH
          Now grounded: cable QH/T1.

        Step 4 of 4: Close ground switch GL
          Now grounded: cable T1/QL.

        """,
    }
  })
}

test "supply passes backward through a transformer" {
  text = """
    title Supply goes back through a transformer
    bar West
    source Grid to West
    breaker QH
    ground GH
    transformer T1
    breaker QL
    source Diesel to West
    breaker QD open
    open QH
    close GH
    close QD
    """

  with_sheet(text, () => {
    expect run_command("in") == CommandResult {
      exit_code: 1,
      stderr: supply_stop,
      stdout: """
        Supply goes back through a transformer

        Starting state
          Sections: 5 live, 0 isolated, 0 grounded.
          Open points: QD.
          Closed ground switches: none.

        Step 1 of 3: Open breaker QH
          Now isolated: bar West, cable QH/T1, cable T1/QL.

        Step 2 of 3: Close ground switch GH
          Now grounded: cable QH/T1.

        Step 3 of 3: Close breaker QD
          STOP: this would connect source Diesel to ground through GH, by way of QD, QL, T1.
          QD stays open, and the sequence ends here.

        """,
    }
  })
}

test "a turbine isn't a source" {
  text = "title Turbines are not sources\n{one_string}turbine A2\nopen QA\nclose GA"

  with_sheet(text, () => {
    expect run_command("in") == CommandResult {
      stdout: """
        Turbines are not sources

        Starting state
          Sections: 2 live, 0 isolated, 0 grounded.
          Open points: none.
          Closed ground switches: none.

        Step 1 of 2: Open breaker QA
          Now isolated: A1, A2.

        Step 2 of 2: Close ground switch GA
          Now grounded: A1, A2.

        """,
    }
  })
}

test "the help mentions every kind of stop" {
  with_sheet("", () => {
    help = run_command("--help").stdout.words().list().join(" ")
    for stop in [
      "ground a supply",
      "move a locked switch",
      "take the ground off a permit's work area",
      "issue a permit for a work area that isn't all grounded",
    ] {
      expect help.contains(stop)
    }
  })
}
