// Says in words what a frame shows, for the printed sheet and for the panels.
import ./circuit { Short, State }
import ./rehearsal { Event, Frame, Refusal }
import ./sheet { Action, Sheet, Step }
import ./wiring { Wiring }

// `findings` has a sentence for each thing that the step did.
pub data Account { heading: Text, note: Text = "", findings: List<Text> }

pub fn account(sheet: Sheet, wiring: Wiring, frame: Frame) -> Account {
  Event { step, outcome } = frame.event else return starting_account(sheet, frame)
  (deed, name) = subject(sheet, step.action)
  findings: List<Text> = match outcome {
    :moved([]) => ["No section changes state."]
    :moved(changed) => State.all.filter_map(state => {
      names = changed
        .filter(section => frame.board.states[section] == state)
        .map(section => wiring.section_names[section])
      if names.is_empty() { none } else { "Now {state.name}: {names.join(", ")}." }
    })
    :already_there => ["{name} is already {position_after(frame, step)}, so nothing changes."]
    :refused(:short(short)) => [
      "STOP: this would connect {short_route(sheet, short)}.",
      "{name} stays {position_after(frame, step)}, and the sequence ends here.",
    ]
  }

  Account {
    heading: "Step {frame.number} of {sheet.steps.size}: {deed} {name}",
    note: step.note,
    findings,
  }
}

// What a step does, and the name of what it does that to.
fn subject(sheet: Sheet, action: Action) -> (Text, Text) {
  match action {
    :operate(at, position) => {
      switch = sheet.equipment[at]
      noun = if switch.kind == :ground { "ground switch" } else { switch.kind.name }
      verb = if position == :open { "Open" } else { "Close" }
      ("{verb} {noun}", switch.name)
    }
  }
}

fn position_after(frame: Frame, step: Step) -> Text {
  switch = step.switch() else panic("this outcome comes only of operating a switch")
  frame.board.circuit.devices[switch].position.name
}

pub table stop_message(refusal: Refusal) -> Str {
  :short(_) => "stopped at a step that would connect a supply to ground"
}

fn starting_account(sheet: Sheet, frame: Frame) -> Account {
  switches = sheet.equipment.filter(item => item.kind.is_switch)
  open = switches.filter(item => item.kind != :ground and item.position == :open)
  grounds = switches.filter(item => item.kind == :ground and item.position == :closed)
  counts = State.all.map(state => "{frame.board.states.count(each => each == state)} {state.name}")
  Account {
    heading: "Starting state",
    findings: [
      "Sections: {counts.join(", ")}.",
      "Open points: {listed(open)}.",
      "Closed ground switches: {listed(grounds)}.",
    ],
  }
}

fn listed(equipment: [sheet.Equipment]) -> Text {
  if equipment.is_empty() { "none" } else { equipment.map(item => item.name).join(", ") }
}

pub fn short_route(sheet: Sheet, short: Short) -> Text {
  source = sheet.equipment[short.source].name
  ends = "source {source} to ground through {sheet.equipment[short.ground].name}"
  between = short.by_way_of.map(at => sheet.equipment[at])
  if between.is_empty() { ends } else { "{ends}, by way of {listed(between)}" }
}

// The account as an entry in the printed sheet.
pub fn Account.entry(self) -> Text {
  var entry = "\n{@heading}\n"
  if not @note.is_empty() { entry.add("  {@note}\n") }
  for finding in @findings { entry.add("  {finding}\n") }
  entry
}
