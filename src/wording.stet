// Says in words what a frame shows, for the printed sheet and for the panels.
import ./circuit { Short, State }
import ./rehearsal { Event, Frame }
import ./sheet { Sheet }
import ./wiring { Wiring }

// `findings` has a sentence for each thing that the step did.
pub data Account { heading: Text, note: Text = "", findings: List<Text> }

pub fn account(sheet: Sheet, wiring: Wiring, frame: Frame) -> Account {
  Event { step, outcome } = frame.event else return starting_account(sheet, frame)
  switch = sheet.equipment[step.switch]
  noun = if switch.kind == :ground { "ground switch" } else { switch.kind.name }
  verb = if step.position == :open { "Open" } else { "Close" }
  findings: List<Text> = match outcome {
    :moved([]) => ["No section changes state."]
    :moved(changed) => State.all.filter_map(state => {
      names = changed
        .filter(section => frame.board.states[section] == state)
        .map(section => wiring.section_names[section])
      if names.is_empty() { none } else { "Now {state.name}: {names.join(", ")}." }
    })
    :already_there => ["{switch.name} is already {step.position.name}, so nothing changes."]
    :refused(short) => [
      "STOP: this would connect {short_route(sheet, short)}.",
      "{switch.name} stays open, and the sequence ends here.",
    ]
  }

  Account {
    heading: "Step {frame.number} of {sheet.steps.size}: {verb} {noun} {switch.name}",
    note: step.note,
    findings,
  }
}

fn starting_account(sheet: Sheet, frame: Frame) -> Account {
  switches = sheet.equipment.filter(item => item.kind.is_switch)
  open = switches.filter(item => item.kind != :ground and item.position == :open)
  grounds = switches.filter(item => item.kind == :ground and item.position == :closed)
  counts = State.all.map(state => "{frame.board.states.count(each => each == state)} {state.name}")
  Account {
    heading: "Starting state",
    findings: [
      "Sections: {counts.join(", ")}.",
      "Open points: {listed(open)}.",
      "Closed ground switches: {listed(grounds)}.",
    ],
  }
}

fn listed(equipment: [sheet.Equipment]) -> Text {
  if equipment.is_empty() { "none" } else { equipment.map(item => item.name).join(", ") }
}

pub fn short_route(sheet: Sheet, short: Short) -> Text {
  source = sheet.equipment[short.source].name
  ends = "source {source} to ground through {sheet.equipment[short.ground].name}"
  between = short.by_way_of.map(at => sheet.equipment[at])
  if between.is_empty() { ends } else { "{ends}, by way of {listed(between)}" }
}

// The account as an entry in the printed sheet.
pub fn Account.entry(self) -> Text {
  var entry = "\n{@heading}\n"
  if not @note.is_empty() { entry.add("  {@note}\n") }
  for finding in @findings { entry.add("  {finding}\n") }
  entry
}
