import ./circuit { Kind, State }
import ./farms { Farm, Plan }
import ./sheet
import ./wiring

// A slow model, written from the spec's words. It knows points on the cables, and not sections.
fn spread(farm: Farm, take points: Set<Text>, crosses_transformers: Bool) -> Set<Text> {
  var joints = copy farm.splices
  for part in farm.parts {
    conducts = match part.kind {
      :breaker | :switch => part.position == :closed
      :transformer => crosses_transformers
      :source | :turbine | :ground => true
    }

    if conducts { joints.push((part.before, part.after)) }
  }

  loop {
    known = points.size
    for (a, b) in joints {
      if points.has(a) or points.has(b) { points.extend([a, b]) }
    }

    if points.size == known { return points }
  }
}

// The states on the two sides of each part, or none if a supply is connected to ground.
fn model_states(farm: Farm) -> List<(State, State)>? {
  sources = farm.parts.filter(part => part.kind == :source).map(part => part.after)
  grounds = farm.parts
    .filter(part => part.kind == :ground and part.position == :closed)
    .map(part => part.after)
  live = spread(farm, Set.of(sources), true)
  grounded = spread(farm, Set.of(grounds), false)
  if live.has_any(grounded) { return none }
  farm.parts.map(
    part => (state_at(part.before, live, grounded), state_at(part.after, live, grounded))
  )
}

fn state_at(point: Str, live: Set<Text>, grounded: Set<Text>) -> State {
  if live.has(point) { :live } else if grounded.has(point) { :grounded } else { :isolated }
}

fn expect_to_match_model(plan: Plan) {
  var farm = plan.farm(), is_safe = true
  var expected: List<List<(State, State)>> = [model_states(farm) else panic("grounds start open")]
  for (name, position) in copy farm.steps {
    at = farm.parts.find_where(part => part.name == name) else panic("a step names a part")
    farm.parts[at].position = position
    states = model_states(farm)
    is_safe = states is not none
    expected.push(states else expected[expected.size - 1])
    if not is_safe { break }
  }

  parsed = sheet.parse(farm.text)
  var shown = List<List<(State, State)>>()
  is_complete = play(Board(wiring.wire(parsed).circuit), parsed.steps, frame => {
    expect frame.number == shown.size
    states = frame.board.states
    shown.push(frame.board.circuit.devices.map(device => (states[device.from], states[device.to])))
  })

  expect shown == expected and is_complete == is_safe
}

test "from the sheet's text to each frame, the states and the stop match the model" (plan: Plan) {
  expect_to_match_model(plan)
}

test "they match on a busy farm too" (seed: u64) { expect_to_match_model(farms.busy_plan(seed)) }

test "nothing is played after a refused step" {
  parsed = sheet.parse("""
    bar W
    source Grid to W
    string A from W
      breaker Q
      ground G
    close Q
    open Q
    close G
    close Q
    open G
    """)

  var outcomes = List<Outcome>()
  expect not play(Board(wiring.wire(parsed).circuit), parsed.steps, frame => {
    if frame.event is some(event) { outcomes.push(event.outcome) }
  })

  expect outcomes == [
    :already_there,
    :moved([1]),
    :moved([1]),
    :refused(Short { source: 0, ground: 2, sections: [0, 1], by_way_of: [1] }),
  ]
}
