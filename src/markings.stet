// Marks the permits in force on a diagram. The marks take no room of their own, so a farm is laid
// out in the same way with permits as without.
import markup
import ./circuit { Kind }
import ./diagram { Diagram, Symbol }
import ./drawing { arch, ink, line }
import ./geometry { Point, Rect }
import ./permits
import ./rehearsal { Frame }

pub fn padlocks(diagram: Diagram, frame: Frame, window: Rect) -> Html {
  locked = permits.locked_switches(frame.permits)
  Html.join(diagram.symbols.filter_map(symbol => {
    if not locked.has(symbol.equipment) or not window.touches(symbol.area()) { return none }
    padlock(padlock_center(symbol, frame.board.circuit.devices[symbol.equipment].kind))
  }))
}

// A ground switch is locked closed, so there's room beside its blade. Any other is locked open, so
// there's room at the end of its label, which is long enough for "closed".
fn padlock_center(symbol: Symbol, kind: Kind) -> Point {
  if kind == :ground { return symbol.at(11, 26) }
  Point { x: symbol.label.right - 6, y: symbol.label.top + 8 }
}

pub fn padlock(center: Point) -> Html {
  Point { x, y } = center
  shackle = arch(Point { x: x - 3, y: y - 3 }, 6)
    + line(Point { x: x - 3, y: y - 3 }, Point { x: x - 3, y })
    + line(Point { x: x + 3, y: y - 3 }, Point { x: x + 3, y })
  """
    <g class="padlock"><path d="{shackle}" stroke="{ink}" stroke-width="2"/>
    <rect x="{x - 5}" y="{y - 1}" width="10" height="8" fill="{ink}"/>
    <rect x="{x - 1}" y="{y + 1}" width="2" height="4" fill="#fff"/></g>

    """
}
