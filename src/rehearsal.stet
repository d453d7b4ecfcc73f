// Plays a sheet's steps in order, and stops at one that would connect a supply to ground.
import ./circuit { Board, Position, Short, has_short, with_position }
import ./sheet { Step }

pub type Outcome =
  | moved(changed: List<Size>)  // with the sections whose state changed
  | already_there
  | refused(Refusal)

pub type Refusal = | short(Short)

// What one panel shows: the board after a step, or as it starts if there's no step.
pub data Frame { number: Size, board: Board, event: Event? }

pub data Event { step: Step, outcome: Outcome }

pub fn Frame.refusal(self) -> Refusal? {
  if @event is some(event) and event.outcome is :refused(refusal) { refusal } else { none }
}

pub fn Frame.is_stop(self) -> Bool { @event is some(event) and event.outcome is :refused(_) }

fn perform(edit frame: Frame, step: Step) -> Outcome {
  match step.action {
    :operate(switch, position) => operate(edit frame.board, switch, position)
  }
}

fn operate(edit board: Board, switch: Size, position: Position) -> Outcome {
  require switch < board.circuit.devices.size
  claim (result is :refused(_))
    == has_short(with_position((old board).circuit.devices, switch, position))
  claim if result is :refused(_) {
    board == old board
  } else {
    board.circuit.devices == with_position((old board).circuit.devices, switch, position)
  }

  claim if result is :refused(_) {
    position == :closed and board.circuit.devices[switch].position == :open
  }

  claim (result is :already_there) == ((old board).circuit.devices[switch].position == position)
  claim board.states.size == (old board).states.size
  claim every section in 0..board.states.size {
    (board.states[section] != (old board).states[section])
      == (result is :moved(changed) and changed.has(section))
  }

  if board.circuit.devices[switch].position == position { return :already_there }
  proof circuit.opening_is_safe(board.circuit.devices, switch)
  next = board.after(switch, position) catch short { return :refused(:short(short)) }
  var changed = List<Size>()
  for section, state in next.states {
    if state != board.states[section] { changed.push(section) }
  }

  board = next
  :moved(changed)
}

// Shows the start and then each step, up to and including one that's refused. Returns the last
// frame.
pub fn play<E>(take start: Board, steps: [Step], show: fn(Frame) fails E) -> Frame fails E {
  claim before perform(_, step) { steps.get(perform.calls.size) == step }
  claim before perform(_, _) { perform never returned :refused(_) }
  claim if succeeds {
    (not result.is_stop()) == (perform never returned :refused(_))
  }

  claim if succeeds and not result.is_stop() { perform.calls.size == steps.size }

  var frame = Frame { number: 0, board: start, event: none }
  show(frame)
  for step in steps {
    outcome = perform(edit frame, step)
    frame.number += 1
    frame.event = Event { step, outcome }
    show(frame)
    if outcome is :refused(_) { break }
  }

  frame
}
