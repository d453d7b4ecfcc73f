// Permits to work: when one can be issued, and what it locks.
import ./circuit { Board, Device, is_closed_ground, is_joined }

// `number` is the permit's place among the sheet's. The work area is a list of sections, and the
// locks are switches, in the order that they were declared.
pub data Permit { number: Size, area: List<Size>, locks: List<Size> }

pub spec fn is_all_grounded(board: Board, area: [Size]) -> Bool {
  every section in area {
    section < board.states.size and board.states[section] == :grounded
  }
}

// A permit's zone is all that's joined to its work area. It locks the open breakers and switches on
// the zone's edge, and the closed ground switches inside it.
spec fn needs_lock(devices: [Device], area: [Size], device: Device) -> Bool {
  if device.kind == :breaker or device.kind == :switch {
    device.position == :open
      and is_joined(devices, area, device.from) != is_joined(devices, area, device.to)
  } else {
    is_closed_ground(device) and is_joined(devices, area, device.from)
  }
}

pub spec fn has_true_locks(devices: [Device], permit: Permit) -> Bool {
  (every lock in permit.locks { lock < devices.size }) and every at, device in devices {
    permit.locks.has(at) == needs_lock(devices, permit.area, device)
  }
}

// The work area is all grounded, and each lock is as it was locked: closed for a ground switch, and
// open for any other.
pub spec fn is_honored(board: Board, permit: Permit) -> Bool {
  is_all_grounded(board, permit.area) and every lock in permit.locks {
    board.circuit.devices.get(lock) is some(device)
      and (device.position == :closed) == (device.kind == :ground)
  }
}

pub spec fn is_locked(in_force: [Permit], switch: Int) -> Bool {
  any permit in in_force {
    any lock in permit.locks { lock == switch }
  }
}

pub fn is_grounded(board: Board, area: [Size]) -> Bool {
  claim result == is_all_grounded(board, area)

  area.all(section => board.states[section] == :grounded)
}

// Returns none if any of the work area isn't grounded.
pub fn issue(board: Board, number: Size, area: [Size]) -> Permit? {
  claim (result is not none) == is_all_grounded(board, area)
  claim if result is some(permit) {
    permit.number == number
      and permit.area == area
      and has_true_locks(board.circuit.devices, permit)
  }

  if not is_grounded(board, area) { return none }
  is_in_zone = board.circuit.joined_to(area)
  var locks = List<Size>()
  for at, device in board.circuit.devices {
    is_locked = match device.kind {
      // A closed one can't be on the edge, since the zone goes on through it.
      :breaker | :switch => is_in_zone[device.from] != is_in_zone[device.to]
      :ground => device.position == :closed and is_in_zone[device.from]
      :source | :turbine | :transformer => false
    }

    if is_locked { locks.push(at) }
  }

  Permit { number, area, locks }
}

pub fn locked_switches(in_force: [Permit]) -> Set<Size> {
  claim every switch: Size { result.has(switch) == is_locked(in_force, switch) }

  var locked = Set<Size>()
  for permit in in_force { locked.extend(permit.locks) }
  locked
}
