import ./circuit { State }
import ./drills
import ./farms { Farm, Plan }
import ./model
import ./setup { Setup }
import ./sheet
import ./wording

fn expect_to_match_model(take farm: Farm) {
  setup = Setup(farm.text)
  start = model.states(farm) else {
    expect setup.starting_board() fails Short { .. }
    return
  }

  var expected: List<List<(State, State)>> = [start], is_safe = true
  for (name, position) in copy farm.steps {
    at = farm.parts.find_where(part => part.name == name) else panic("a step names a part")
    farm.parts[at].position = position
    states = model.states(farm)
    is_safe = states is not none
    expected.push(states else expected[expected.size - 1])
    if not is_safe { break }
  }

  var shown = List<List<(State, State)>>()
  last = setup.play(frame => {
    expect frame.number == shown.size
    states = frame.board.states
    shown.push(frame.board.circuit.devices.map(device => (states[device.from], states[device.to])))
  })

  expect shown == expected and last.is_stop() != is_safe
}

test "from the sheet's text to each frame, the states and the stop match the model" (plan: Plan) {
  expect_to_match_model(plan.farm())
  expect_to_match_model(plan.safe_farm())
}

test "on a busy farm, the states and the stop match the model" (seed: u64) {
  expect_to_match_model(farms.busy_plan(seed).farm())
  expect_to_match_model(farms.busy_plan(seed).safe_farm())
}

test "nothing is played after a refused step" {
  setup = Setup("""
    bar W
    source Grid to W
    string A from W
      breaker Q
      ground G
    close Q
    open Q
    close G
    close Q
    open G
    """)

  var outcomes = List<Outcome>()
  last = setup.play(frame => {
    if frame.event is some(event) { outcomes.push(event.outcome) }
  })

  expect last.is_stop()
    and outcomes == [
      :already_there,
      :moved([1]),
      :moved([1]),
      :refused(:short(Short { source: 0, ground: 2, sections: [0, 1], by_way_of: [1] })),
    ]
}

// The findings that the model has a view on.
fn permit_findings(findings: [Text]) -> List<Text> {
  findings.filter_map(line => {
    if line.starts_with("STOP: this would connect") { return "STOP: this would connect" }
    if ["STOP", "Locked", "Unlocked", "Still"].any(word => line.starts_with(word)) {
      line
    } else {
      none
    }
  })
}

// Returns the number of the last step that's played.
fn expect_drill_to_match_model(drill: drills.Drill) -> Size {
  setup = Setup(drill.text)
  last = setup.play(frame => {
    if frame.number == 0 { return }
    drills.Turn { verdict, site, .. } = drill.turns[frame.number - 1]
    expect permit_findings(wording.account(setup.sheet, setup.wiring, frame).findings)
      == verdict.lines
    expect frame.is_stop() == verdict.is_stop
    expect frame.permits.map(permit => setup.sheet.permits[permit.number].name)
      == site.works.map(work => work.name)

    (devices, states) = (frame.board.circuit.devices, frame.board.states)
    expect devices.map(device => device.position)
      == site.farm.parts.map(part => if part.kind.is_switch { part.position } else { :closed })
    expect model.states(site.farm)
      == devices.map(device => (states[device.from], states[device.to]))
  })

  last.number
}

test "with permits, each step's locks, stop, states and positions match the model" (seed: u64) {
  drill = drills.drill(seed, 24)
  expect expect_drill_to_match_model(drill) == drill.turns.size
}

fn written_out(step: Step) -> Step {
  number = step.undoes else return step
  Step { action: step.action, note: "Undoes step {number}. {step.note}".trim() }
}

test "a restore is the steps that the model writes by hand, and plays as it says" (seed: u64) {
  drills.Exercises { drill, by_hand, .. } = drills.exercises(seed)
  parsed = sheet.parse(drill.text)
  expect sheet.Sheet { ..parsed, steps: parsed.steps.map(written_out) } == sheet.parse(by_hand)

  first_stop = drill.turns.find_where(turn => turn.verdict.is_stop)
  expect expect_drill_to_match_model(drill) == (first_stop.map(at => at + 1) else drill.turns.size)
}

test "a restore retraces its way to the start, and only a permit stops it" (seed: u64) {
  drills.Exercises { drill, ends, .. } = drills.exercises(seed)
  var seen = List<List<Position>>()
  _ = Setup(drill.text).play(frame => {
    positions = frame.board.circuit.devices.map(device => device.position)
    if frame.event is some(event) and event.step.undoes is not none {
      expect seen.has(positions)
      expect event.outcome is :moved(_) | :refused(:locked(_) | :loses_ground(_))
    }

    if ends.has(frame.number) and not frame.is_stop() { expect positions == seen[0] }
    seen.push(positions)
  })
}
