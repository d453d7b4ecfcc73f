// Permits to work: when one can be issued, and what it locks.
import ./circuit {
  Board, Device, Position, is_closed_ground, is_joined, is_supplied, is_tied_to_ground,
}

// Where a permit is asked for: its sections, and the equipment that it names, unless that's a bar.
pub data WorkArea { sections: List<Size>, equipment: Size? }

// `number` is the permit's place among the sheet's. The locks are in the order that their switches
// were declared.
pub data Permit { number: Size, area: WorkArea, locks: List<Lock> }

// A switch, held in the position that it had when the permit was issued.
pub data Lock { switch: Size, position: Position }

pub fn Permit.holds(self, switch: Int) -> Bool { @locks.any(lock => lock.switch == switch) }

pub spec fn is_all_grounded(board: Board, area: WorkArea) -> Bool {
  every section in area.sections {
    section < board.states.size and board.states[section] == :grounded
  }
}

// A permit's zone is all that's joined to its work area. It needs a lock on the breaker or switch
// that it names, the open ones on the zone's edge, and the closed ground switches inside it.
spec fn needs_lock(devices: [Device], area: WorkArea, at: Int) -> Bool {
  device = devices[at]
  starts = area.sections
  if device.kind == :breaker or device.kind == :switch {
    area.equipment == at
      or (device.position == :open
        and is_joined(devices, starts, device.from) != is_joined(devices, starts, device.to))
  } else {
    is_closed_ground(device) and is_joined(devices, starts, device.from)
  }
}

pub spec fn has_lock_on(locks: [Lock], switch: Int) -> Bool {
  any lock in locks { lock.switch == switch }
}

spec fn are_in_position(devices: [Device], locks: [Lock]) -> Bool {
  every lock in locks {
    lock.switch < devices.size and devices[lock.switch].position == lock.position
  }
}

// Whether it locks just what it needs to, as it finds it, with the devices as they are at its
// issue.
pub spec fn has_true_locks(devices: [Device], permit: Permit) -> Bool {
  are_in_position(devices, permit.locks) and every at in 0..devices.size {
    has_lock_on(permit.locks, at) == needs_lock(devices, permit.area, at)
  }
}

// The work area is all grounded, and each lock is as it was locked.
pub spec fn is_honored(board: Board, permit: Permit) -> Bool {
  is_all_grounded(board, permit.area) and are_in_position(board.circuit.devices, permit.locks)
}

// The breaker or switch that the crew has its hands in, if the permit names one.
pub spec fn worked_on(devices: [Device], permit: Permit) -> Size? {
  at = try permit.area.equipment
  device = try devices.get(at)
  if device.kind == :breaker or device.kind == :switch { at } else { none }
}

pub spec fn lacks_ground(devices: [Device], permit: Permit) -> Bool {
  any section in permit.area.sections {
    is_supplied(devices, section) or not is_tied_to_ground(devices, section)
  }
}

pub spec fn is_locked(in_force: [Permit], switch: Int) -> Bool {
  any permit in in_force { has_lock_on(permit.locks, switch) }
}

pub fn is_grounded(board: Board, area: WorkArea) -> Bool {
  claim result == is_all_grounded(board, area)

  area.sections.all(section => board.states[section] == :grounded)
}

// Returns none if any of the work area isn't grounded.
pub fn issue(board: Board, number: Size, area: WorkArea) -> Permit? {
  claim (result is not none) == is_all_grounded(board, area)
  claim if result is some(permit) {
    permit.number == number
      and permit.area == area
      and has_true_locks(board.circuit.devices, permit)
  }

  if not is_grounded(board, area) { return none }
  is_in_zone = board.circuit.joined_to(area.sections)
  var locks = List<Lock>()
  for at, device in board.circuit.devices {
    invariant are_in_position(board.circuit.devices, locks)
    invariant every lock in locks { lock.switch < at }
    invariant every done in 0..at {
      has_lock_on(locks, done) == needs_lock(board.circuit.devices, area, done)
    }

    gets_lock = match device.kind {
      :breaker | :switch => area.equipment == at
        or (device.position == :open and is_in_zone[device.from] != is_in_zone[device.to])
      :ground => device.position == :closed and is_in_zone[device.from]
      :source | :turbine | :transformer => false
    }

    if gets_lock { locks.push(Lock { switch: at, position: device.position }) }
  }

  Permit { number, area, locks }
}

pub fn locked_switches(in_force: [Permit]) -> Set<Size> {
  claim every switch: Size { result.has(switch) == is_locked(in_force, switch) }

  var locked = Set<Size>()
  for permit in in_force {
    for lock in permit.locks { locked.add(lock.switch) }
  }

  locked
}

// One harm to rule out is that a supply reaches the crew. A permit's locks are enough for that,
// whatever is done later with all the other switches.
pub proof fn locks_keep_supply_out(board: Board, permit: Permit, later: [Device]) {
  spec devices = board.circuit.devices

  require is_all_grounded(board, permit.area), has_true_locks(devices, permit)
  require later.size == devices.size
  require every at, device in later {
    device == Device { ..devices[at], position: device.position }
      and if has_lock_on(permit.locks, at) { device.position == devices[at].position }
  }

  claim every section in permit.area.sections { not is_supplied(later, section) }

  circuit.zone_is_sealed(board, permit.area.sections)
  circuit.supply_stays_outside(board, permit.area.sections, later)
}
