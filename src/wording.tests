import ./farms
import ./scenes { each_scene }

// The names in the finding that begins with `opening`.
fn named_after(told: Account, opening: Str) -> List<Text> {
  found = told.findings.filter_map(finding => finding.strip_prefix(opening)?.strip_suffix("."))
  found.flat_map(names => names.split_text(", ").map(name => Text(name)))
}

test "a turbine is named just when its state changes, under its new state" (seed: u64) {
  var before = List<State>()
  each_scene(farms.busy_plan(seed).safe_farm().text, :cropped, scene => {
    board = scene.frame.board
    for at, device in board.circuit.devices {
      if device.kind != :turbine or before.is_empty() { continue }
      name = scene.sheet.equipment[at].name
      now = board.states[device.from]
      expect State.all.filter(state => named_after(scene.account, "Now {state.name}: ").has(name))
        == if now == before[device.from] { [] } else { [now] }
    }

    before = board.states
  })
}

test "the start counts each state, and lists the open points apart from the closed grounds" {
  text = """
    bar W
    source Grid to W
    string A from W
      breaker QA open
      ground G1 closed
      switch S1
      ground G2
      switch S2
      ground G3 closed
      switch S3 open
      transformer T
    """

  each_scene(text, :cropped, scene => {
    expect scene.account.findings == [
      "Sections: 1 live, 2 isolated, 3 grounded.",
      "Open points: QA, S3.",
      "Closed ground switches: G1, G3.",
    ]
  })
}

test "a step that moves nothing says which position its switch already has" {
  (position, verb) = each(("open", "open"), ("closed", "close"))
  each_scene("bar W\nstring A from W\nswitch S {position}\n{verb} S", :cropped, scene => {
    if scene.frame.number == 0 { return }
    expect scene.account.findings == ["S is already {position}, so nothing changes."]
  })
}
