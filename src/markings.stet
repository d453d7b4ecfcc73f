// Marks the permits in force on a diagram. The marks take no room of their own, so a farm is laid
// out in the same way with permits as without.
import markup
import ./diagram { Diagram, Shape }
import ./drawing { arch, ink, line }
import ./geometry { Heading, Point, Rect }
import ./padlock
import ./permits
import ./rehearsal { Frame }

const hatch_spacing = 8
const hatch_lean = 3  // how far each end of a hatch line is along the cable from its middle

// Hatches the work areas. It goes under the drawing, so that their state still shows.
pub fn work_areas(diagram: Diagram, frame: Frame, window: Rect) -> Html {
  if frame.permits.is_empty() { return "" }
  sections = Set.of(frame.permits.flat_map(permit => permit.area.sections))
  shapes = diagram.strokes
    .filter(stroke => sections.has(stroke.section) and window.touches(stroke.shape.area()))
    .map(stroke => stroke.shape)
  hops = diagram.strokes.filter_map(stroke => if stroke.shape is :hop(_) {
    stroke.shape.area().grown(2)
  } else {
    none
  })

  hatching(shapes, hops)
}

// Slants lines across each bar and cable. A cable is left bare where another hops over it, since a
// line there could seem to join the two.
pub fn hatching(shapes: [Shape], hops: [Rect]) -> Html {
  var path = ""
  for shape in shapes {
    reach = match shape {
      :bar(_, _) => 12
      :cable(_, _) => 10
      :junction(_) | :hop(_) => continue
    }

    area = shape.area()
    heading: Heading = if area.width() == 0 { :down } else { :right }
    overhead: List<Rect> = if heading == :down { hops.filter(hop => hop.touches(area)) } else { [] }
    length = area.width() + area.height()
    count = max(1, (length - 4) / hatch_spacing)
    first = (length - (count - 1) * hatch_spacing) / 2
    for at in 0..count {
      middle = Point { x: area.left, y: area.top }.moved(heading, first + at * hatch_spacing)
      (from, to) =
        (middle.moved(heading, hatch_lean, -reach), middle.moved(heading, -hatch_lean, reach))
      if not overhead.any(hop => hop.touches(Rect.between(from, to))) { path.add(line(from, to)) }
    }
  }

  "<path class='hatching' d='{path}' stroke='{ink}'/>\n"
}

pub fn padlocks(diagram: Diagram, frame: Frame, window: Rect) -> Html {
  locked = permits.locked_switches(frame.permits)
  Html.join(diagram.symbols.filter_map(symbol => {
    if not locked.has(symbol.equipment) or not window.touches(symbol.area()) { return none }
    padlock_at(padlock.place(symbol, frame.board.circuit.devices[symbol.equipment]).center)
  }))
}

// The body is the lower part of the padlock's bounds, and the shackle's ink reaches their top.
pub fn padlock_at(center: Point) -> Html {
  Point { x, y } = center
  bounds = padlock.bounds(center)
  body = Rect { ..bounds, top: y - 1 }
  radius = 3
  left = Point { x: x - radius, y: bounds.top + 1 + radius }
  right = left.moved(:right, 2 * radius)
  shackle =
    arch(left, 2 * radius) + line(left, Point { ..left, y }) + line(right, Point { ..right, y })
  """
    <g class="padlock"><path d="{shackle}" stroke="{ink}" stroke-width="2"/>
    <rect x="{body.left}" y="{body.top}" width="{body.width()}" height="{body.height()}" fill="{ink}"/>
    <rect x="{x - 1}" y="{y + 1}" width="2" height="4" fill="#fff"/></g>

    """
}
