// Plays a sheet's steps in order, and stops at one that would connect a supply to ground.
import ./circuit { Board, Short, has_short, with_position }
import ./sheet { Step }

pub type Outcome =
  | moved(changed: List<Size>)  // with the sections whose state changed
  | already_there
  | refused(Short)

// What one panel shows: the board after a step, or as it starts if there's no step.
pub data Frame { number: Size, board: Board, event: Event? }

pub data Event { step: Step, outcome: Outcome }

pub fn Frame.is_stop(self) -> Bool { @event is some(event) and event.outcome is :refused(_) }

fn perform(edit board: Board, step: Step) -> Outcome {
  require step.switch < board.circuit.devices.size
  claim (result is :refused(_))
    == has_short(with_position((old board).circuit.devices, step.switch, step.position))
  claim if result is :refused(_) {
    board == old board
  } else {
    board.circuit.devices == with_position((old board).circuit.devices, step.switch, step.position)
  }

  claim if result is :refused(_) {
    step.position == :closed and board.circuit.devices[step.switch].position == :open
  }

  claim (result is :already_there)
    == ((old board).circuit.devices[step.switch].position == step.position)
  claim board.states.size == (old board).states.size
  claim every section in 0..board.states.size {
    (board.states[section] != (old board).states[section])
      == (result is :moved(changed) and changed.has(section))
  }

  if board.circuit.devices[step.switch].position == step.position { return :already_there }
  proof circuit.opening_is_safe(board.circuit.devices, step.switch)
  next = board.after(step.switch, step.position) catch short { return :refused(short) }
  var changed = List<Size>()
  for section, state in next.states {
    if state != board.states[section] { changed.push(section) }
  }

  board = next
  :moved(changed)
}

// Shows the start and then each step, up to and including one that's refused. Returns whether
// every step was carried out.
pub fn play<E>(take start: Board, steps: [Step], show: fn(Frame) fails E) -> Bool fails E {
  claim before perform(_, step) { steps.get(perform.calls.size) == step }
  claim before perform(_, _) { perform never returned :refused(_) }
  claim if succeeds { result == (perform never returned :refused(_)) }
  claim if succeeds and result { perform.calls.size == steps.size }

  var frame = Frame { number: 0, board: start, event: none }
  show(frame)
  for step in steps {
    outcome = perform(edit frame.board, step)
    frame.number += 1
    frame.event = Event { step, outcome }
    show(frame)
    if outcome is :refused(_) { return false }
  }

  true
}
