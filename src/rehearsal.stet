// Plays a sheet's steps in order, and stops at one that would connect a supply to ground or break
// the permit rules.
import ./circuit { Board, Position, Short, has_short, with_position }
import ./permits { Permit, WorkArea }
import ./restoring { arranged }
import ./sheet { Action, Step }

pub type Outcome =
  | moved(changed: List<Size>)  // with the sections whose state changed
  | already_there
  | issued(Permit)
  | cancelled(Permit)
  | refused(Refusal)

pub type Refusal =
  | short(Short)
  | locked(under: List<Permit>)
  | loses_ground(under: List<Permit>)  // those whose work areas would no longer all be grounded
  | not_grounded(area: WorkArea)       // the work area of a permit that isn't issued

// What one panel shows: the board and the permits in force after a step, or at the start if there's
// no step. The permits are in the order that they were issued.
pub type Frame {
  pub readonly number: Size,
  pub readonly board: Board,
  pub readonly permits: List<Permit>,
  pub readonly event: Event?,
}
  claim every permit in @permits { permits.is_honored(@board, permit) }
  claim every permit in @permits {
    if permits.worked_on(@board.circuit.devices, permit) is some(switch) {
      permits.has_lock_on(permit.locks, switch)
    }
  }

pub data Event { step: Step, outcome: Outcome }

pub fn Frame.refusal(self) -> Refusal? {
  if @event is some(event) and event.outcome is :refused(refusal) { refusal } else { none }
}

pub fn Frame.is_stop(self) -> Bool { @event is some(event) and event.outcome is :refused(_) }

// A step is refused for grounding a supply, for the three reasons that permits give, and no other.
spec fn must_stop(frame: Frame, action: Action, work_areas: [WorkArea]) -> Bool {
  devices = frame.board.circuit.devices
  match action {
    :operate(switch, position) => {
      moved = with_position(devices, switch, position)
      has_short(moved)
        or (devices.get(switch)?.position != position and permits.is_locked(frame.permits, switch))
        or any permit in frame.permits { permits.lacks_ground(moved, permit) }
    }
    :issue(number) =>
      work_areas.get(number) is some(area) and not permits.is_all_grounded(frame.board, area)
    :cancel(_) => false
  }
}

fn perform(edit frame: Frame, step: Step, work_areas: [WorkArea]) -> Outcome {
  spec was = old frame
  claim (result is :refused(_)) == must_stop(was, step.action, work_areas)
  claim if result is :refused(_) {
    frame == was
  } else {
    match step.action {
      :operate(switch, position) => frame.permits == was.permits
        and frame.board.circuit.devices
          == with_position(was.board.circuit.devices, switch, position)
        and (result is :already_there) == (was.board.circuit.devices[switch].position == position)
      :issue(number) => frame.board == was.board
        and result is :issued(permit)
        and permit.number == number
        and permit.area == work_areas[number]
        and permits.has_true_locks(was.board.circuit.devices, permit)
        and frame.permits == was.permits + [permit]
      :cancel(number) => frame.board == was.board
        and result is :cancelled(permit)
        and permit.number == number
        and was.permits.has(permit)
        and frame.permits.size == was.permits.size - 1
    }
  }

  claim frame.board.states.size == was.board.states.size
  claim every section in 0..frame.board.states.size {
    (frame.board.states[section] != was.board.states[section])
      == (result is :moved(changed) and changed.has(section))
  }

  // A permit stays in force, just as it was issued, until the step that cancels it, and nothing
  // that it locked moves.
  claim every permit in was.permits {
    frame.permits.has(permit) or step.action == :cancel(permit.number)
  }

  claim every permit in was.permits {
    every lock in permit.locks {
      frame.board.circuit.devices.get(lock.switch) == was.board.circuit.devices.get(lock.switch)
    }
  }

  // The harm to rule out is that a switch moves with the crew's hands in it.
  claim every permit in was.permits {
    if permits.worked_on(was.board.circuit.devices, permit) is some(switch) {
      frame.board.circuit.devices.get(switch) == was.board.circuit.devices.get(switch)
    }
  }

  match step.action {
    :operate(switch, position) => operate(edit frame, switch, position)
    :issue(number) => issue(edit frame, number, work_areas[number])
    :cancel(number) => cancel(edit frame, number)
  }
}

fn issue(edit frame: Frame, number: Size, area: WorkArea) -> Outcome {
  permit = permits.issue(frame.board, number, area) else return :refused(:not_grounded(area))
  frame.permits.push(permit)
  :issued(permit)
}

fn cancel(edit frame: Frame, number: Size) -> Outcome {
  at = frame.permits.find_where(permit => permit.number == number)
    else panic("a sheet cancels only a permit that's in force")
  :cancelled(frame.permits.remove(at))
}

fn operate(edit frame: Frame, switch: Size, position: Position) -> Outcome {
  require switch < frame.board.circuit.devices.size
  spec was = old frame
  spec moved = with_position(was.board.circuit.devices, switch, position)
  claim (result is :refused(:locked(_)))
    == (was.board.circuit.devices[switch].position != position
      and permits.is_locked(was.permits, switch))
  claim (result is :refused(:short(_))) == (has_short(moved) and result is not :refused(:locked(_)))
  claim if result is :refused(:locked(under)) {
    under == was.permits.filter(permit => permits.has_lock_on(permit.locks, switch))
  }

  claim if result is :refused(:loses_ground(under)) {
    every permit: Permit {
      under.has(permit) == (was.permits.has(permit) and permits.lacks_ground(moved, permit))
    }
  }

  claim if result is :refused(:short(_)) {
    position == :closed and frame.board.circuit.devices[switch].position == :open
  }

  if frame.board.circuit.devices[switch].position == position { return :already_there }
  holders = frame.permits.filter(permit => permit.holds(switch))
  if not holders.is_empty() { return :refused(:locked(holders)) }

  proof circuit.opening_is_safe(frame.board.circuit.devices, switch)
  next = frame.board.after(switch, position) catch short { return :refused(:short(short)) }
  exposed = frame.permits.filter(permit => not permits.is_grounded(next, permit.area))
  if not exposed.is_empty() { return :refused(:loses_ground(exposed)) }

  var changed = List<Size>()
  for section, state in next.states {
    if state != frame.board.states[section] { changed.push(section) }
  }

  frame.board = next
  :moved(changed)
}

// Shows the start and then each step, up to and including one that's refused. Returns the last
// frame.
pub fn play<E>(
  take start: Board,
  steps: [Step],
  work_areas: [WorkArea],
  show: fn(Frame) fails E,
) -> Frame fails E {
  claim before perform(_, step, _) { steps.get(perform.calls.size) == step }
  claim before perform(_, _, _) { perform never returned :refused(_) }
  claim if succeeds {
    (not result.is_stop()) == (perform never returned :refused(_))
  }

  claim if succeeds and not result.is_stop() { perform.calls.size == steps.size }

  // The switches follow the steps, and going back to an earlier arrangement never grounds a supply.
  spec devices = (old start).circuit.devices
  claim before perform(frame, _, _) {
    frame.board.circuit.devices == arranged(devices, steps[..perform.calls.size])
  }

  claim if succeeds and not result.is_stop() {
    result.board.circuit.devices == arranged(devices, steps)
  }

  claim if succeeds and result.refusal() is some(:short(_)) {
    result.number <= steps.size and every earlier in 0..result.number {
      arranged(devices, steps[..result.number]) != arranged(devices, steps[..earlier])
    }
  }

  var frame = Frame { number: 0, board: start, permits: [], event: none }
  show(frame)
  for at, step in steps {
    invariant frame.number == at and frame.board.circuit.devices == arranged(devices, steps[..at])
    invariant every earlier in 0..at { not has_short(arranged(devices, steps[..earlier])) }

    outcome = perform(edit frame, step, work_areas)
    frame.number += 1
    frame.event = Event { step, outcome }
    show(frame)
    if outcome is :refused(_) { break }
  }

  frame
}
