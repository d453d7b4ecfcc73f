// Draws a diagram as SVG, in the state that a board gives it.
import markup
import ./circuit { Board, Device, State }
import ./crop { Focus }
import ./diagram { Caption, Diagram, Shape, Symbol, footprint, hop_radius, text_width }
import ./direction { Direction }
import ./geometry { Point, Rect }
import ./padlock
import ./sheet { Sheet }

pub const ink = "#1d2733"
pub const faint_ink = "#66727f"

// Each state has its own kind of line as well as its own color, so that a photocopy still tells
// them apart: solid, dashed, or with a light core.
data Look { color: Str, dashes: Str, core: Str?, fill: Str, blades: Str }

table look(state: State) -> Look {
  :live     => Look { color: "#d92b2b", dashes: "none", core: none, fill: "#d92b2b", blades: "#fff" }
  :isolated => Look { color: "#3b6fb6", dashes: "5 3", core: none, fill: "#fff", blades: "#3b6fb6" }
  :grounded => Look { color: "#12753a", dashes: "none", core: "#ffe83d", fill: "#ffe83d", blades: "#12753a" }
}

// Draws what's inside the window. Text that its edge would cut is left out, since a part of one
// name can look like another.
pub fn draw(sheet: Sheet, diagram: Diagram, board: Board, window: Rect) -> Html {
  var parts = List<Html>()
  strokes = diagram.strokes.filter(stroke => window.touches(stroke.shape.area()))
  for state in State.all {
    shapes =
      strokes.filter(stroke => board.states[stroke.section] == state).map(stroke => stroke.shape)
    parts.push(conductors(shapes, state))
  }

  for symbol in diagram.symbols {
    if not window.touches(symbol.area()) { continue }
    name = sheet.equipment[symbol.equipment].name
    device = board.circuit.devices[symbol.equipment]
    parts.push(equipment(symbol, device, board.states))
    if window.contains(symbol.label) { parts.push(label(symbol.label, name, device)) }
  }

  for caption in diagram.captions {
    if window.contains(caption.area) { parts.push(caption_text(caption)) }
  }

  Html.join(parts)
}

// Marks the focus as a highlighter would. It goes under the drawing. The box around a `locked`
// switch takes in its padlock.
pub fn highlight(
  diagram: Diagram,
  board: Board,
  focus: Focus,
  locked: Set<Size>,
  color: Str,
) -> Html {
  var shapes =
    diagram.strokes.filter(stroke => focus.sections.has(stroke.section)).map(stroke => stroke.shape)

  // The band goes on through a closed switch. It's broken at an open one, where its round ends
  // would otherwise meet and suggest a path.
  var breaks = ""
  for symbol in diagram.symbols {
    device = board.circuit.devices[symbol.equipment]
    marked_sides = [device.from, device.to].count(section => focus.sections.has(section))
    if not device.kind.divides_cable or marked_sides == 0 { continue }
    half = footprint(device.kind).half
    if not device.carries_supply() {
      breaks.add(line(symbol.at(-half - 3, 0), symbol.at(half + 3, 0)))
    } else if marked_sides == 2 {
      shapes.push(:cable(symbol.at(-half, 0), symbol.at(half, 0)))
    }
  }

  var marks: List<Html> = [
    band(shapes, color),
    "<path d='{breaks}' stroke='#fff' stroke-width='22'/>",
  ]
  for symbol in diagram.symbols {
    if not focus.equipment.has(symbol.equipment) { continue }
    device = board.circuit.devices[symbol.equipment]
    room = if locked.has(symbol.equipment) {
      padlock.place(symbol, device).locked_area
    } else {
      symbol.area()
    }

    area = room.grown(6)
    marks.push("""
      <rect x="{area.left}" y="{area.top}" width="{area.width()}" height="{area.height()}" rx="7" fill="{color}" stroke="{ink}"/>

      """)
  }

  Html.join(marks)
}

pub fn band(shapes: [Shape], color: Str) -> Html {
  if shapes.is_empty() { return "" }
  "<path d='{shapes.map(outline).join("")}' stroke='{color}' stroke-width='20' stroke-linecap='round'/>\n"
}

pub fn line(from: Point, to: Point) -> Text { "M{from.x} {from.y}L{to.x} {to.y}" }

// Half a circle, which rises from `from` and comes down `width` to its right.
pub fn arch(from: Point, width: Int) -> Text {
  "M{from.x} {from.y}a{width / 2} {width / 2} 0 0 1 {width} 0"
}

// A shape as SVG path data.
fn outline(shape: Shape) -> Text {
  match shape {
    :bar(from, to) | :cable(from, to) => line(from, to)
    :hop(at) => arch(at.moved(:left, hop_radius), 2 * hop_radius)
    :junction(at) => "M{at.x} {at.y}h0"
  }
}

// Draws shapes that are all in one state.
pub fn conductors(shapes: [Shape], state: State) -> Html {
  if shapes.is_empty() { return "" }
  cables = shapes.filter(shape => shape is :cable(_, _) | :hop(_)).map(outline).join("")
  bars = shapes.filter(shape => shape is :bar(_, _)).map(outline).join("")
  dots = shapes.filter(shape => shape is :junction(_)).map(outline).join("")
  """
    <g class="{state.name}">{styled(cables, state, 3)}{styled(bars, state, 8)}
    <path d="{dots}" stroke="{look(state).color}" stroke-width="10" stroke-linecap="round"/></g>

    """
}

pub fn styled(path: Str, state: State, width: Int) -> Html {
  if path.is_empty() { return "" }
  Look { color, dashes, core, .. } = look(state)
  core_color = core
    else return "<path d='{path}' stroke='{color}' stroke-width='{width}' stroke-dasharray='{dashes}'/>"

  """
    <path d="{path}" stroke="{color}" stroke-width="{width + 3}"/>
    <path d="{path}" stroke="{core_color}" stroke-width="{width - 1}"/>
    """
}

pub fn inked(path: Str, width: Int) -> Html {
  "<path d='{path}' stroke='{ink}' stroke-width='{width}' stroke-linecap='round'/>"
}

pub fn rectangle(area: Rect, fill: Str, edge: Str) -> Html {
  "<rect x='{area.left}' y='{area.top}' width='{area.width()}' height='{area.height()}' fill='{fill}' stroke='{edge}'/>"
}

fn ring(center: Point, radius: Int, color: Str, fill: Str) -> Html {
  "<circle cx='{center.x}' cy='{center.y}' r='{radius}' stroke='{color}' stroke-width='2' fill='{fill}'/>"
}

fn equipment(symbol: Symbol, device: Device, states: [State]) -> Html {
  is_closed = device.position == :closed
  state = states[device.from]
  shapes = match device.kind {
    :source => source(symbol)
    :turbine => turbine(symbol, state)
    :transformer => transformer(symbol, state, states[device.to])
    :breaker => breaker(symbol, is_closed)
    :switch =>
      blade(symbol.at(-13, 0), symbol.at(13, 0), if is_closed { none } else { symbol.at(9, -14) })
    :ground => ground(symbol, state, is_closed)
  }

  "<g class='{device.kind.name}'>{shapes}</g>\n"
}

fn source(symbol: Symbol) -> Html {
  color = look(:live).color
  wave = "M{symbol.center.x - 9} {symbol.center.y}q4.5 -11 9 0t9 0"
  "{ring(symbol.center, 15, color, "#fff")}<path d='{wave}' stroke='{color}' stroke-width='2'/>"
}

fn turbine(symbol: Symbol, state: State) -> Html {
  Look { color, fill, blades, .. } = look(state)
  hub = symbol.hub()
  rotor = "M{hub.x} {hub.y}q-4 -4 0 -13q2 7 0 13q5.5 -1.5 11.3 6.5q-7.1 -1.8 -11.3 -6.5q-1.5 5.5 -11.3 6.5q5.1 -5.2 11.3 -6.5"
  """
    {styled(line(symbol.at(0, 4), symbol.at(0, 19)), state, 3)}{ring(hub, 15, color, fill)}
    <path d="{rotor}" fill="{blades}" stroke="{blades}" stroke-linejoin="round"/>
    """
}

// Each winding has the state of its own side.
fn transformer(symbol: Symbol, first: State, second: State) -> Html {
  Html.join([(symbol.at(-8, 0), first), (symbol.at(8, 0), second)].map(((center, state)) => {
    styled("M{center.x - 12} {center.y}a12 12 0 0 0 24 0a12 12 0 0 0 -24 0z", state, 2)
  }))
}

fn breaker(symbol: Symbol, is_closed: Bool) -> Html {
  fill = if is_closed { ink } else { "#fff" }
  """
    <rect x="{symbol.center.x - 8}" y="{symbol.center.y - 8}" width="16" height="16" fill="{fill}" stroke="{ink}" stroke-width="2"/>
    """
}

// An open blade swings away from its contact, to `tip`.
fn blade(hinge: Point, contact: Point, tip: Point?) -> Html {
  "{inked(line(hinge, tip else contact), 3)}{ring(hinge, 3, ink, ink)}{ring(contact, 3, ink, "#fff")}"
}

fn ground(symbol: Symbol, state: State, is_closed: Bool) -> Html {
  lead = styled(line(symbol.at(0, 4), symbol.at(0, 14)), state, 3)
  switch =
    blade(symbol.at(0, 36), symbol.at(0, 16), if is_closed { none } else { symbol.at(-12, 20) })
  earth = line(symbol.at(0, 36), symbol.at(0, 45))
    + line(symbol.at(-10, 45), symbol.at(10, 45))
    + line(symbol.at(-6, 50), symbol.at(6, 50))
    + line(symbol.at(-2, 55), symbol.at(2, 55))
  "{lead}{switch}{inked(earth, 2)}"
}

fn label(area: Rect, name: Str, device: Device) -> Html {
  position = if device.kind.is_switch { " {device.position.name}" } else { "" }
  lettering(Point { x: area.left, y: area.bottom - 3 }, name, :plain, ink, aside: position)
}

fn caption_text(caption: Caption) -> Html {
  lettering(Point { x: caption.area.left, y: caption.area.bottom - 3 }, caption.text, :bold, ink)
}

pub table Face | size: Int | weight: Str | width_percent: Int {
  plain        | 13        | "normal"    | 100
  bold         | 13        | "bold"      | 100
  headline     | 21        | "bold"      | 160
}

// The room that a line of text is given.
pub fn Face.width(self, text: Str) -> Int { text_width(text) * @width_percent / 100 }

// Sets a line of text from the start of its baseline, followed by a fainter `aside`. The start is
// the right end if it reads from right to left. A letter outside ASCII may come from a fallback
// font of any width, so such a line is fitted to its room.
pub fn lettering(
  start: Point,
  text: Str,
  face: Face,
  color: Str,
  aside: Str = "",
  direction: Direction = :left_to_right,
) -> Html {
  reversed: Text? = if direction == :right_to_left { "rtl" } else { none }
  length: Int? = if text.is_ascii() { none } else { face.width(text + aside) }
  faint: Html = if aside.is_empty() { "" } else { "<tspan fill='{faint_ink}'>{aside}</tspan>" }
  """
    <text x="{start.x}" y="{start.y}" fill="{color}" font-size="{face.size}" font-weight="{face.weight}" direction="{reversed}" textLength="{length}" lengthAdjust="spacingAndGlyphs">{text}{faint}</text>

    """
}
