// A thumbnail of the whole farm, with the panel's window marked on it. It's at the same place and
// scale in every panel, so that a trainee can tell where a crop comes from.
import markup
import ./circuit { Board, Kind, State }
import ./diagram { Diagram, Symbol, footprint, hop_radius, line_height, text_width }
import ./drawing { arch, ink, lettering, line }
import ./geometry { Point, Rect, Side }

const max_height = 220
const backdrop = "#f1f3f6"
const clearance = 4  // from the frame to a cable or a gap, which is more than the thickest needs
const overview_warning = "Overview only: gaps may not show."
const warning_lead = 6  // from the thumbnail down to the warning, past the window's frame

// How far outside the window a side of its frame may be, the best first.
const frame_outsets = [2, 1, 3, 0, 4, -1, 5, -2, 6]

// `page` is the part of the diagram that's shrunk to fill `area`.
pub type Locator { page: Rect, area: Rect }

pub fn Locator.new(page: Rect, corner: Point, max_width: Int) -> Locator {
  width = min(max_width, (page.width() * max_height).ceil_div(page.height()))
  height = min(max_height, (page.height() * max_width).ceil_div(page.width()))
  Locator { page, area: Rect.at(corner.x + (max_width - width) / 2, corner.y, width, height) }
}

// Whether it's too small to be trusted for the wiring. At a quarter of full size, the shortest gap,
// a breaker's, still has 4 pixels, which is more than there is between an isolated cable's dashes.
fn Locator.is_overview(self) -> Bool {
  4 * @area.width() < @page.width() or 4 * @area.height() < @page.height()
}

// Where the thumbnail ends, along with any warning.
pub fn Locator.bottom(self) -> Int {
  @area.bottom + if @is_overview() { warning_lead + line_height } else { 0 }
}

fn Locator.place(self, point: Point) -> Point {
  Point {
    x: @area.left + (point.x - @page.left) * @area.width() / @page.width(),
    y: @area.top + (point.y - @page.top) * @area.height() / @page.height(),
  }
}

fn Locator.place_area(self, area: Rect) -> Rect {
  Rect.between(
    @place(Point { x: area.left, y: area.top }),
    @place(Point { x: area.right, y: area.bottom }),
  )
}

fn Locator.segment(self, from: Point, to: Point) -> Text { line(@place(from), @place(to)) }

// It's a straight line only on a farm so large that the arch would be under two pixels wide.
fn Locator.hop(self, at: Point) -> Text {
  (from, to) = (@place(at.moved(:left, hop_radius)), @place(at.moved(:right, hop_radius)))
  if to.x - from.x < 2 { line(from, to) } else { arch(from, to.x - from.x) }
}

// There's no room for symbols, so a line stands in for each: a tick for a turbine, and a piece of
// cable for what's in line. A ground switch is left out.
fn stand_in(symbol: Symbol, kind: Kind) -> (Point, Point)? {
  half = footprint(kind).half
  match kind {
    :turbine => (symbol.center, symbol.hub())
    :source | :transformer | :breaker | :switch => (symbol.at(-half, 0), symbol.at(half, 0))
    :ground => none
  }
}

pub fn Locator.draw(self, diagram: Diagram, board: Board, window: Rect) -> Html {
  shown = @place_area(window)

  // A large farm's lines overlap here, so the more dangerous state goes on top.
  layers = [State.grounded, :isolated, :live].map(state => @conductors(diagram, board, state))
  """
    <g id="locator">{drawing.rectangle(@area, backdrop, "none")}{drawing.rectangle(shown, "#fff", "none")}
    {layers}
    {@frame(diagram, board, shown)}{@warning()}</g>
    """
}

// The frame keeps clear of the wiring, since it would hide a cable's state or seem to close a gap.
// Each side goes where it meets the least, and is broken there. An overview is too crowded for
// that.
fn Locator.frame(self, diagram: Diagram, board: Board, shown: Rect) -> Html {
  wiring: List<Rect> = if @is_overview() { [] } else { @wiring_areas(diagram, board) }
  frame = Rect {
    left: best_side(shown, :left, wiring).left,
    right: best_side(shown, :right, wiring).right,
    top: best_side(shown, :top, wiring).top,
    bottom: best_side(shown, :bottom, wiring).bottom,
  }

  parts = frame.sides().flat_map(side => clear_parts(side, wiring))
  if parts == frame.sides() { return drawing.rectangle(frame, "none", ink) }
  path = parts.map(
    part => line(Point { x: part.left, y: part.top }, Point { x: part.right, y: part.bottom })
  )
  drawing.inked(path.join(""), 1)
}

// The room that the frame leaves around each cable, turbine, and gap or closed switch.
fn Locator.wiring_areas(self, diagram: Diagram, board: Board) -> List<Rect> {
  symbols = diagram.symbols.filter_map(symbol => {
    (start, end) = try stand_in(symbol, board.circuit.devices[symbol.equipment].kind)
    Rect.between(start, end)
  })

  (diagram.strokes.map(stroke => stroke.shape.area()) + symbols).map(
    area => @place_area(area).grown(clearance)
  )
}

// The place for one side of the frame where the wiring cuts the least out of it.
fn best_side(shown: Rect, side: Side, wiring: [Rect]) -> Rect {
  choices = frame_outsets.map(outset => shown.grown(outset).side(side))
  choices.min_by(choice => length(choice) - clear_parts(choice, wiring).sum(length))
    else panic("there's a choice")
}

fn length(side: Rect) -> Int { side.width() + side.height() }

// What's left of a level or upright line, outside all of the areas.
fn clear_parts(side: Rect, areas: [Rect]) -> List<Rect> {
  var parts: List<Rect> = [side]
  for area in areas.filter(area => area.touches(side)) {
    // A line that only runs along an area's edge, or ends on it, already has its clearance.
    interior = area.grown(-1)
    parts = parts.flat_map(part => {
      if not interior.touches(part) { return [part] }
      [
        Rect { ..part, right: area.left },
        Rect { ..part, left: area.right },
        Rect { ..part, bottom: area.top },
        Rect { ..part, top: area.bottom },
      ].filter(rest => rest.width() >= 0 and rest.height() >= 0 and length(rest) > 0)
    })
  }

  parts
}

fn Locator.warning(self) -> Html {
  if not @is_overview() { return "" }
  left = (@area.left + @area.right - text_width(overview_warning)) / 2
  lettering(Point { x: left, y: @bottom() - 3 }, overview_warning, :plain, ink)
}

fn Locator.conductors(self, diagram: Diagram, board: Board, state: State) -> Html {
  var path = ""
  for stroke in diagram.strokes {
    if board.states[stroke.section] != state { continue }
    match stroke.shape {
      :bar(from, to) | :cable(from, to) => path.add(@segment(from, to))
      :hop(at) => path.add(@hop(at))
      :junction(_) => {}
    }
  }

  for symbol in diagram.symbols {
    device = board.circuit.devices[symbol.equipment]
    (start, end) = stand_in(symbol, device.kind) else continue
    is_in_state = board.states[device.from] == state
    is_gap = device.kind.is_switch and device.position == :open
    if device.kind == :transformer {
      // A ground doesn't pass through it, so each half has the state of its own side.
      if is_in_state { path.add(@segment(start, symbol.center)) }
      if board.states[device.to] == state { path.add(@segment(symbol.center, end)) }
    } else if is_in_state and not is_gap {
      path.add(@segment(start, end))
    }
  }

  // Dashes don't show on such short lines, so an isolated one is thinner too.
  drawing.styled(path, state, if state == :isolated { 1 } else { 2 })
}

test "the farm keeps its shape, and its corners land on the thumbnail's" {
  wide = Locator(Rect.at(-100, -50, 2000, 500), Point { x: 10, y: 20 }, 200)
  expect wide.area == Rect.at(10, 20, 200, 50)
  expect wide.place(Point { x: -100, y: -50 }) == Point { x: 10, y: 20 }
  expect wide.place(Point { x: 1900, y: 450 }) == Point { x: 210, y: 70 }
  expect Locator(Rect.at(0, 0, 100, 2200), Point { x: 0, y: 0 }, 200).area
    == Rect.at(95, 0, 10, 220)
}

test "a thumbnail is only an overview if the farm is more than 1,152 wide or 880 tall" {
  (width, height) = (each(1, 300, 1152, 1153, 90_000), each(1, 300, 880, 881, 90_000))
  locator = Locator(Rect.at(8, -90, width, height), Point { x: 24, y: 96 }, 288)
  expect locator.is_overview() == (width > 1152 or height > 880)
}
