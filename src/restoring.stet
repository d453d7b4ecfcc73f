// The way back: the steps that a `restore` line stands for. They're worked out as the sheet is
// read, as if every step were carried out, and are then played like written ones.
import ./circuit { Device, Position, with_position }
import ./sheet { Equipment, Step }

// Where the last of the steps that names the switch puts it, if any does.
pub spec fn last_asked(steps: [Step], switch: Int) -> Position? {
  last = steps.last() else return none
  if last.action is :operate(named, position) and named == switch { return position }
  last_asked(steps[..steps.size - 1], switch)
}

pub spec fn position_after(equipment: [Equipment], steps: [Step], switch: Int) -> Position? {
  last_asked(steps, switch) else equipment.get(switch)?.position
}

// Whether two sequences leave every switch in the same position.
pub spec fn end_alike(equipment: [Equipment], some_steps: [Step], others: [Step]) -> Bool {
  every switch: Int {
    position_after(equipment, some_steps, switch) == position_after(equipment, others, switch)
  }
}

// A step that moved a switch: its place among the steps, and where it found the switch.
data Move { step: Size, switch: Size, from: Position }

// How many steps there are up to the last of the first `count` moves.
spec fn end_of(first: Int, moves: [Move], count: Int) -> Int {
  if moves.get(count - 1) is some(move) { move.step + 1 } else { first }
}

// Whether the moves are in order, and are all that changes a position in steps[first..count].
spec fn are_all_moves(
  moves: [Move],
  first: Int,
  steps: [Step],
  count: Int,
  equipment: [Equipment],
) -> Bool {
  0 <= first <= end_of(first, moves, moves.size) <= count <= steps.size
    and end_alike(equipment, steps[..count], steps[..end_of(first, moves, moves.size)])
    and every at, move in moves {
      first <= end_of(first, moves, at) <= move.step < count
        and steps[move.step].switch() == move.switch
        and position_after(equipment, steps[..move.step], move.switch) == move.from
        and end_alike(equipment, steps[..move.step], steps[..end_of(first, moves, at)])
    }
}

fn moves_since(first: Size, steps: [Step], equipment: [Equipment]) -> List<Move> {
  proved require first <= steps.size and end_alike(equipment, steps[..first], [])
  claim are_all_moves(result, first, steps, steps.size, equipment)

  var moves = List<Move>(), positions = Map<Size, Position>()
  for step in first..steps.size {
    invariant every switch: Size {
      position_after(equipment, steps[..step], switch)
        == (positions.get(switch) else equipment.get(switch)?.position)
    }

    invariant are_all_moves(moves, first, steps, step, equipment)

    :operate(switch, position) = steps[step].action else continue
    from = positions.get(switch) else equipment[switch].position
    if from != position { moves.push(Move { step, switch, from }) }
    positions[switch] = position
  }

  moves
}

// Adds the reverse of each step from `first` on that moved a switch, last first.
pub fn add_way_back(edit steps: List<Step>, first: Size, equipment: [Equipment], note: Str) {
  proved require first <= steps.size and end_alike(equipment, steps[..first], [])
  spec written = old steps
  claim steps.size >= written.size and steps[..written.size] == written

  // Every switch ends in its starting position, and no arrangement on the way is a new one.
  claim end_alike(equipment, steps, [])
  claim every added in written.size..steps.size {
    any earlier in first..written.size {
      end_alike(equipment, steps[..added + 1], steps[..earlier])
    }
  }

  moves = moves_since(first, steps, equipment)
  for at, move in reverse moves {
    invariant steps.size == written.size + moves.size - at and steps[..written.size] == written
    invariant end_alike(equipment, steps, written[..end_of(first, moves, at)])
    invariant every added in written.size..steps.size {
      undone = moves[written.size + moves.size - 1 - added].step
      end_alike(equipment, steps[..added + 1], written[..undone])
    }

    steps.push(Step {
      action: :operate(move.switch, move.from),
      note: if at == moves.size - 1 { note } else { "" },
      undoes: move.step + 1,
    })
  }

  // Each added step returns to the arrangement just before the step that it undoes.
  prove every added in written.size..steps.size {
    any earlier in first..written.size {
      end_alike(equipment, steps[..added + 1], steps[..earlier])
    }
  } by {
    spec undone = moves[steps.size - 1 - added].step
    prove steps[..undone] == written[..undone]
  }
}

// The circuit's devices once the steps are all carried out.
pub spec fn arranged(devices: [Device], steps: [Step]) -> [Device] {
  claim result.size == devices.size
  claim every at, device in devices {
    result[at] == Device { ..device, position: last_asked(steps, at) else device.position }
  }

  last = steps.last() else return devices
  before = arranged(devices, steps[..steps.size - 1])
  if last.action is :operate(switch, position) {
    with_position(before, switch, position)
  } else {
    before
  }
}

// What's proved above of the sheet's equipment holds for the circuit that's played.
pub proof fn alike_on_the_circuit(
  equipment: [Equipment],
  devices: [Device],
  some_steps: [Step],
  others: [Step],
) {
  require devices.size == equipment.size
  require every at, device in devices { device.position == equipment[at].position }
  require end_alike(equipment, some_steps, others)
  claim arranged(devices, some_steps) == arranged(devices, others)
}
