import ./circuit { State }
import ./farms { Farm, Plan }
import ./model
import ./sheet
import ./wiring

fn expect_to_match_model(take farm: Farm) {
  parsed = sheet.parse(farm.text)
  wired = wiring.wire(parsed)
  start = model.states(farm) else {
    expect Board(wired.circuit) fails Short { .. }
    return
  }

  var expected: List<List<(State, State)>> = [start], is_safe = true
  for (name, position) in copy farm.steps {
    at = farm.parts.find_where(part => part.name == name) else panic("a step names a part")
    farm.parts[at].position = position
    states = model.states(farm)
    is_safe = states is not none
    expected.push(states else expected[expected.size - 1])
    if not is_safe { break }
  }

  var shown = List<List<(State, State)>>()
  last = play(Board(wired.circuit), parsed.steps, wired.work_areas, frame => {
    expect frame.number == shown.size
    states = frame.board.states
    shown.push(frame.board.circuit.devices.map(device => (states[device.from], states[device.to])))
  })

  expect shown == expected and last.is_stop() != is_safe
}

test "from the sheet's text to each frame, the states and the stop match the model" (plan: Plan) {
  expect_to_match_model(plan.farm())
  expect_to_match_model(plan.safe_farm())
}

test "they match on a busy farm too" (seed: u64) {
  expect_to_match_model(farms.busy_plan(seed).farm())
  expect_to_match_model(farms.busy_plan(seed).safe_farm())
}

test "nothing is played after a refused step" {
  parsed = sheet.parse("""
    bar W
    source Grid to W
    string A from W
      breaker Q
      ground G
    close Q
    open Q
    close G
    close Q
    open G
    """)

  var outcomes = List<Outcome>()
  last = play(Board(wiring.wire(parsed).circuit), parsed.steps, [], frame => {
    if frame.event is some(event) { outcomes.push(event.outcome) }
  })

  expect last.is_stop()
    and outcomes == [
      :already_there,
      :moved([1]),
      :moved([1]),
      :refused(:short(Short { source: 0, ground: 2, sections: [0, 1], by_way_of: [1] })),
    ]
}
