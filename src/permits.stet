// Permits to work: when one can be issued, and what it locks.
import ./circuit {
  Board, Device, Position, is_closed_ground, is_joined, is_supplied, is_tied_to_ground,
}

// Where a permit is asked for: its sections, and the equipment that it names, unless that's a bar.
pub data WorkArea { sections: List<Size>, equipment: Size? }

// `number` is the permit's place among the sheet's. The work area is a list of sections, and the
// locks are switches, in the order that they were declared.
pub data Permit { number: Size, area: List<Size>, locks: List<Size>, worked_on: WorkedOn? }

// The breaker or switch that a permit names, and its position when the permit was issued.
pub data WorkedOn { switch: Size, position: Position }

// Whether the permit is for this work area, with the devices as they are at its issue.
pub spec fn is_for(permit: Permit, work: WorkArea, devices: [Device]) -> Bool {
  permit.area == work.sections
    and if work.equipment is some(at)
        and devices.get(at) is some(device)
        and (device.kind == :breaker or device.kind == :switch) {
          permit.worked_on == WorkedOn { switch: at, position: device.position }
        } else {
          permit.worked_on is none
        }
}

pub spec fn is_all_grounded(board: Board, area: [Size]) -> Bool {
  every section in area {
    section < board.states.size and board.states[section] == :grounded
  }
}

// A permit's zone is all that's joined to its work area. It needs a lock on the open breakers and
// switches on the zone's edge, and the closed ground switches inside it.
spec fn needs_lock(devices: [Device], area: [Size], device: Device) -> Bool {
  if device.kind == :breaker or device.kind == :switch {
    device.position == :open
      and is_joined(devices, area, device.from) != is_joined(devices, area, device.to)
  } else {
    is_closed_ground(device) and is_joined(devices, area, device.from)
  }
}

// It locks those, and the breaker or switch that it names.
pub spec fn has_true_locks(devices: [Device], permit: Permit) -> Bool {
  (every lock in permit.locks { lock < devices.size }) and every at, device in devices {
    permit.locks.has(at)
      == (permit.worked_on?.switch == at or needs_lock(devices, permit.area, device))
  }
}

// The switch that's worked on is locked as it was found, a ground switch closed, and any other
// open.
spec fn locked_position(permit: Permit, lock: Size, device: Device) -> Position {
  if permit.worked_on is some(held) and held.switch == lock { return held.position }
  if device.kind == :ground { :closed } else { :open }
}

// The work area is all grounded, the switch that's worked on is locked, and each lock is as it was
// locked.
pub spec fn is_honored(board: Board, permit: Permit) -> Bool {
  is_all_grounded(board, permit.area)
    and (if permit.worked_on is some(held) { permit.locks.has(held.switch) })
    and every lock in permit.locks {
      board.circuit.devices.get(lock) is some(device)
        and device.position == locked_position(permit, lock, device)
    }
}

// One harm to rule out is that a switch moves with the crew's hands in it.
pub spec fn is_undisturbed(board: Board, permit: Permit) -> Bool {
  if permit.worked_on is some(held) {
    board.circuit.devices.get(held.switch)?.position == held.position
  } else {
    true
  }
}

pub spec fn lacks_ground(devices: [Device], permit: Permit) -> Bool {
  any section in permit.area {
    is_supplied(devices, section) or not is_tied_to_ground(devices, section)
  }
}

pub spec fn is_locked(in_force: [Permit], switch: Int) -> Bool {
  any permit in in_force {
    any lock in permit.locks { lock == switch }
  }
}

pub fn is_grounded(board: Board, area: [Size]) -> Bool {
  claim result == is_all_grounded(board, area)

  area.all(section => board.states[section] == :grounded)
}

// Returns none if any of the work area isn't grounded.
pub fn issue(board: Board, number: Size, work: WorkArea) -> Permit? {
  claim (result is not none) == is_all_grounded(board, work.sections)
  claim if result is some(permit) {
    permit.number == number
      and is_for(permit, work, board.circuit.devices)
      and has_true_locks(board.circuit.devices, permit)
  }

  area = work.sections
  if not is_grounded(board, area) { return none }
  worked_on = switch_at(board, work)
  is_in_zone = board.circuit.joined_to(area)
  var locks = List<Size>()
  for at, device in board.circuit.devices {
    invariant every lock in locks { lock < at }
    invariant every done in 0..at {
      locks.has(done)
        == (worked_on?.switch == done
          or needs_lock(board.circuit.devices, area, board.circuit.devices[done]))
    }

    is_locked = match device.kind {
      :breaker | :switch =>
        device.position == :open and is_in_zone[device.from] != is_in_zone[device.to]
      :ground => device.position == :closed and is_in_zone[device.from]
      :source | :turbine | :transformer => false
    }

    if is_locked or worked_on?.switch == at { locks.push(at) }
  }

  Permit { number, area, locks, worked_on }
}

fn switch_at(board: Board, work: WorkArea) -> WorkedOn? {
  switch = try work.equipment
  Device { kind, position, .. } = board.circuit.devices[switch]
  if kind is :breaker | :switch { WorkedOn { switch, position } } else { none }
}

pub fn locked_switches(in_force: [Permit]) -> Set<Size> {
  claim every switch: Size { result.has(switch) == is_locked(in_force, switch) }

  var locked = Set<Size>()
  for permit in in_force { locked.extend(permit.locks) }
  locked
}

// The other harm to rule out is that a supply reaches the crew. A permit's locks are enough for
// that, whatever is done later with all the other switches.
pub proof fn locks_keep_supply_out(board: Board, permit: Permit, later: [Device]) {
  spec devices = board.circuit.devices

  require is_all_grounded(board, permit.area), has_true_locks(devices, permit)
  require later.size == devices.size
  require every at, device in later {
    device == Device { ..devices[at], position: device.position }
      and if permit.locks.has(at) { device.position == devices[at].position }
  }

  claim every section in permit.area { not is_supplied(later, section) }

  circuit.zone_is_sealed(board, permit.area)
  circuit.supply_stays_outside(board, permit.area, later)
}
