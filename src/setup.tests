// Reads and wires a sheet for other modules' tests, which then lay it out or play it.
import ./circuit { Board }
import ./diagram { Diagram }
import ./layout
import ./rehearsal { Frame }
import ./sheet { Sheet }
import ./wiring { Wiring }

pub data Setup { sheet: Sheet, wiring: Wiring }

pub fn Setup.new(text: Str) -> Setup {
  parsed = sheet.parse(text)
  Setup { wiring: wiring.wire(parsed), sheet: parsed }
}

pub fn Setup.lay_out(self) -> Diagram { layout.lay_out(@sheet, @wiring) }

// It fails if the starting positions ground a supply.
pub fn Setup.starting_board(self) -> Board { Board(@wiring.circuit) }

// Returns the last frame.
pub fn Setup.play(self, show: fn(Frame)) -> Frame {
  rehearsal.play(@starting_board(), @sheet.steps, @wiring.work_areas, frame => show(frame))
}
