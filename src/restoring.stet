// The way back: the steps that a `restore` line stands for. They're worked out as the sheet is
// read, as if every step were carried out, and are then played like written ones.
import ./circuit { Position }
import ./sheet { Equipment, Step }

// A step that moved a switch: its place among the steps, and where it found the switch.
data Move { step: Size, switch: Size, from: Position }

// Every switch is in its starting position before the step at `first`.
fn moves_since(first: Size, steps: [Step], equipment: [Equipment]) -> List<Move> {
  var moves = List<Move>(), positions = Map<Size, Position>()
  for step in first..steps.size {
    :operate(switch, position) = steps[step].action else continue
    from = positions.get(switch) else equipment[switch].position
    if from != position { moves.push(Move { step, switch, from }) }
    positions[switch] = position
  }

  moves
}

// Adds the reverse of each step from `first` on that moved a switch, last first.
pub fn add_way_back(edit steps: List<Step>, first: Size, equipment: [Equipment], note: Str) {
  moves = moves_since(first, steps, equipment)
  for at, move in reverse moves {
    var words = "Undoes step {move.step + 1}."
    if at == moves.size - 1 and not note.is_empty() { words.add(" {note}") }
    steps.push(Step { action: :operate(move.switch, move.from), note: words })
  }
}
