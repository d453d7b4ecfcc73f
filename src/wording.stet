// Says in words what a frame shows, for the printed sheet and for the panels.
import ./circuit { Short, State }
import ./permits { Lock, Permit }
import ./rehearsal { Event, Frame, Refusal }
import ./sheet { Action, Sheet, Step }
import ./wiring { Wiring }

// `undoes` is the sentence that a restore puts before the instructor's `note`. `findings` has one
// for each thing that the step did. `in_force` names any permits that are in force after it, and is
// only for its panel.
pub data Account {
  headline: Text,
  undoes: Text? = none,
  note: Text? = none,
  findings: List<Text>,
  in_force: Text? = none,
}

pub fn account(sheet: Sheet, wiring: Wiring, frame: Frame) -> Account {
  Event { step, outcome } = frame.event else return starting_account(sheet, frame)
  (deed, name) = subject(sheet, step.action)
  findings: List<Text> = match outcome {
    :moved([]) => ["No section changes state."]
    :moved(changed) => State.all.flat_map(state => {
      list_line("Now {state.name}", sections_in(state, changed, wiring, frame))
    })
    :already_there => ["{name} is already {switch_position(frame, step)}, so nothing changes."]
    :issued(permit) => issue_findings(sheet, wiring, permit)
    :cancelled(permit) => cancel_findings(sheet, frame, permit)
    :refused(refusal) => {
      sequel = if step.action is :issue(_) {
        "Permit {name} isn't issued"
      } else {
        "{name} stays {switch_position(frame, step)}"
      }

      reasons(sheet, wiring, frame, name, refusal) + ["{sequel}, and the sequence ends here."]
    }
  }

  Account {
    headline: "Step {frame.number} of {sheet.steps.size}: {deed} {name}",
    undoes: step.undoes.map(number => "Undoes step {number}."),
    note: if step.note.is_empty() { none } else { step.note },
    findings,
    in_force: if frame.permits.is_empty() {
      none
    } else {
      "Permits in force: {permit_names(sheet, frame.permits)}."
    },
  }
}

// What a step does, and the name of what it does that to.
fn subject(sheet: Sheet, action: Action) -> (Text, Text) {
  match action {
    :operate(at, position) => {
      switch = sheet.equipment[at]
      noun = if switch.kind == :ground { "ground switch" } else { switch.kind.name }
      verb = if position == :open { "Open" } else { "Close" }
      ("{verb} {noun}", switch.name)
    }
    :issue(permit) => ("Issue permit", sheet.permits[permit].name)
    :cancel(permit) => ("Cancel permit", sheet.permits[permit].name)
  }
}

// One line with the names after the label, or no line if there aren't any.
fn list_line(label: Str, names: [Text]) -> List<Text> {
  if names.is_empty() { [] } else { ["{label}: {names.join(", ")}."] }
}

// The names of those of the sections that are in one state.
fn sections_in(state: State, sections: [Size], wiring: Wiring, frame: Frame) -> List<Text> {
  sections
    .filter(section => frame.board.states[section] == state)
    .map(section => wiring.section_names[section])
}

fn lock_names(sheet: Sheet, locks: [Lock]) -> List<Text> {
  locks.map(lock => sheet.equipment[lock.switch].name)
}

fn permit_names(sheet: Sheet, named: [Permit]) -> Text {
  named.map(permit => sheet.permits[permit.number].name).join(", ")
}

fn issue_findings(sheet: Sheet, wiring: Wiring, permit: Permit) -> List<Text> {
  open = permit.locks.filter(lock => lock.position == :open)
  closed = permit.locks.filter(lock => lock.position == :closed)
  list_line("Work area", permit.area.sections.map(section => wiring.section_names[section]))
    + list_line("Locked open", lock_names(sheet, open))
    + list_line("Locked closed", lock_names(sheet, closed))
}

fn cancel_findings(sheet: Sheet, frame: Frame, permit: Permit) -> List<Text> {
  locked = permits.locked_switches(frame.permits)
  freed = permit.locks.filter(lock => not locked.has(lock.switch))
  kept = permit.locks.filter(lock => locked.has(lock.switch))
  list_line("Unlocked", lock_names(sheet, freed))
    + list_line("Still locked", lock_names(sheet, kept))
}

fn reasons(sheet: Sheet, wiring: Wiring, frame: Frame, name: Str, refusal: Refusal) -> List<Text> {
  match refusal {
    :short(short) => ["STOP: this would connect {short_route(sheet, short)}."]
    :locked(under) => ["STOP: {name} is locked under {permit_names(sheet, under)}."]
    :loses_ground(under) => [
      "STOP: this would take the ground off the work under {permit_names(sheet, under)}.",
    ]
    :not_grounded(area) => ["STOP: the work area isn't grounded."]
      + list_line("Live", sections_in(:live, area.sections, wiring, frame))
      + list_line("Isolated", sections_in(:isolated, area.sections, wiring, frame))
  }
}

// What's printed after the last frame's entry. It may be nothing.
pub fn closing(sheet: Sheet, last: Frame) -> Text? {
  if last.is_stop() or last.permits.is_empty() { return none }
  "\nPermits still in force: {permit_names(sheet, last.permits)}.\n"
}

// The position that the step's switch has in this frame.
fn switch_position(frame: Frame, step: Step) -> Text {
  switch = step.switch() else panic("this outcome comes only of operating a switch")
  frame.board.circuit.devices[switch].position.name
}

pub table stop_message(refusal: Refusal) -> Str {
  :short(_) => "stopped at a step that would connect a supply to ground"
  :locked(_) or :loses_ground(_) or :not_grounded(_) => "stopped at a step that breaks the permit rules"
}

fn starting_account(sheet: Sheet, frame: Frame) -> Account {
  switches = sheet.equipment.filter(item => item.kind.is_switch)
  open = switches.filter(item => item.kind != :ground and item.position == :open)
  grounds = switches.filter(item => item.kind == :ground and item.position == :closed)
  counts = State.all.map(state => "{frame.board.states.count(each => each == state)} {state.name}")
  Account {
    headline: "Starting state",
    findings: [
      "Sections: {counts.join(", ")}.",
      "Open points: {listed(open)}.",
      "Closed ground switches: {listed(grounds)}.",
    ],
  }
}

fn listed(equipment: [sheet.Equipment]) -> Text {
  if equipment.is_empty() { "none" } else { equipment.map(item => item.name).join(", ") }
}

pub fn short_route(sheet: Sheet, short: Short) -> Text {
  source = sheet.equipment[short.source].name
  ends = "source {source} to ground through {sheet.equipment[short.ground].name}"
  between = short.by_way_of.map(at => sheet.equipment[at])
  if between.is_empty() { ends } else { "{ends}, by way of {listed(between)}" }
}

// The restore's sentence and the note, on one line.
pub fn Account.full_note(self) -> Text? {
  if @undoes is some(undoes) and @note is some(note) {
    "{undoes} {note}"
  } else {
    @undoes else @note
  }
}

// The account as an entry in the printed sheet.
pub fn Account.entry(self) -> Text {
  var entry = "\n{@headline}\n"
  if @full_note() is some(note) { entry.add("  {note}\n") }
  for finding in @findings { entry.add("  {finding}\n") }
  entry
}
