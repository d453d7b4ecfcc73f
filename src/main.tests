// These tests run the real main on a simulated machine.
import server/scenarios { CommandResult, run_command, write_file }

const farm = """
  title Ring
  bar West
  source Grid to West
  string A from West
    breaker QA
    ground GA
    turbine A1
    switch SA
  string B from West
    breaker QB
    turbine B1
  link A to B
    switch L open

  """

const start = """
  Ring

  Starting state
    Sections: 4 live, 0 isolated, 0 grounded.
    Open points: L.
    Closed ground switches: none.

  """

fn with_steps(steps: Str, scene: fn()) {
  scenarios.run(main, autostart: false, () => {
    write_file("in", farm + steps)
    scene()
  })
}

test "a safe sequence is printed to its end" with scenarios {
  with_steps("open QA: Tell control.\nopen SA\nclose GA\nclose L\nclose L", () => {
    expect run_command("in") == CommandResult {
      stdout: start + """

        Step 1 of 5: Open breaker QA
          Tell control.
          Now isolated: A1, cable SA/L.

        Step 2 of 5: Open switch SA
          No section changes state.

        Step 3 of 5: Close ground switch GA
          Now grounded: A1.

        Step 4 of 5: Close switch L
          Now live: cable SA/L.

        Step 5 of 5: Close switch L
          L is already closed, so nothing changes.

        """,
    }
  })
}

test "grounding a string that's fed through its backup link stops the sequence" with scenarios {
  with_steps("close L\nopen QA\nclose GA\nopen L", () => {
    expect run_command("in") == CommandResult {
      exit_code: 1,
      stderr: "switching: stopped at a step that would connect a supply to ground\n",
      stdout: start + """

        Step 1 of 4: Close switch L
          No section changes state.

        Step 2 of 4: Open breaker QA
          No section changes state.

        Step 3 of 4: Close ground switch GA
          STOP: this would connect source Grid to ground through GA.
          GA stays open, and the sequence ends here.

        """,
    }
  })
}

fn refusal(message: Str) -> CommandResult {
  CommandResult { exit_code: 2, stderr: "switching: {message}\n" }
}

test "a sheet that can't be used is refused before anything is printed" with scenarios {
  with_steps("open QA\nopen QC", () => {
    expect run_command("in") == refusal("in:15: nothing above this line is named QC")
    expect run_command("missing") == refusal("missing: no such file or folder")
    write_file("in", "")
    expect run_command("in") == refusal("in: the sheet has no bar")
    write_file("in", farm.replace("ground GA", "ground GA closed"))
    expect run_command("in")
      == refusal("in: the starting positions connect source Grid to ground through GA")
  })
}
