// Lays a farm out. The bars lie in a row along y = 0, in the sheet's order. Supplies come down to
// them from above, and strings hang below. Ties run in lanes above the bars, and backup links in
// lanes below the strings. The layout never looks at a switch's position or a step.
import ./diagram {
  Caption, Diagram, Stroke, Symbol, footprint, hop_radius, label_width, line_height, text_width,
}
import ./geometry { Heading, Point, Rect }
import ./lanes { Span }
import ./sheet { Equipment, Route, Sheet }
import ./wiring { Wiring }

const symbol_spacing = 20   // bare cable between two symbols
const column_spacing = 40   // from a column's widest label to the next column's cable
const bar_overhang = 28     // from a bar's outermost cable to its end
const bar_spacing = 40      // from a bar's end to the next bar's name
const string_lead = 36      // from a bar to the first equipment below it, with room for a name
const supply_lead = 16      // from a bar to the last equipment above it
const lane_spacing = 104    // between two lanes, with room for a symbol and the next one's label
const tie_lead = 80         // from the bars up to the first lane of ties
const link_lead = 68        // from the longest string down to the first lane of links
const crossing_margin = 20  // from a lane's equipment to a vertical cable

type Drafter {
  sheet: read Sheet,
  wiring: read Wiring,
  diagram: Diagram = Diagram {},
  columns: Map<(Size, Size), Int> = Map(),  // the x at which a run meets a bar, by run and bar
}

// A vertical cable, with the room that it needs to its right.
type Column { run: Size, width: Int }

// The columns that meet one bar, from left to right.
type Bay {
  ties_leftward: List<Column> = [],
  supplies: List<Column> = [],
  ties_rightward: List<Column> = [],
  strings: List<Column> = [],
}

// A link or a tie, from its first end to its second along one lane.
type Crossbar { run: Size, from: Point, to: Point }

pub fn lay_out(sheet: Sheet, wiring: Wiring) -> Diagram {
  var drafter = Drafter { sheet, wiring }
  drafter.place_bars()
  ties = drafter.route_ties()
  links = drafter.route_links()
  drafter.place_supplies(ties)
  drafter.place_strings(links)
  drafter.place_ties(ties)
  drafter.place_links(links)
  drafter.hop_over_crossings()
  drafter.diagram
}

fn string_caption(name: Str) -> Text { "String {name}" }

// The length of cable that a piece of equipment takes up. On a horizontal one, its label counts.
fn slot_length(item: Equipment, heading: Heading) -> Int {
  body = 2 * footprint(item.kind).half
  symbol_spacing + if heading == :down { body } else { max(body, label_width(item)) }
}

fn Drafter.length(self, run: Size, heading: Heading) -> Int {
  @sheet.runs[run].equipment.sum(at => slot_length(@sheet.equipment[at], heading))
}

// The room that a vertical run needs to its right.
fn Drafter.width(self, run: Size, caption: Str) -> Int {
  var width = 12 + text_width(caption)
  for at in @sheet.runs[run].equipment {
    width = max(width, Symbol(at, @sheet.equipment[at], Point { x: 0, y: 0 }, :down).label.right)
  }

  width + column_spacing
}

// A link's or a tie's equipment goes just right of its left end, where no cable can cross it. This
// is how wide that makes the column.
fn Drafter.crossbar_room(self, run: Size) -> Int {
  max(@length(run, :right) + 2 * crossing_margin, column_spacing)
}

fn Drafter.bar_of(self, string: Size) -> Size {
  :string(_, bar) = @sheet.runs[string].route else panic("a link ends on strings")
  bar
}

fn Drafter.bays(self) -> List<Bay> {
  var link_room = List.filled(@sheet.runs.size, 0)
  for at, run in @sheet.runs {
    :link(from, to) = run.route else continue
    left = if (@bar_of(from), from) < (@bar_of(to), to) { from } else { to }
    link_room[left] = max(link_room[left], @crossbar_room(at))
  }

  var bays = List.filled(@sheet.bars.size, Bay {})
  for at, run in @sheet.runs {
    match run.route {
      :supply(bar) => bays[bar].supplies.push(Column { run: at, width: @width(at, "") })
      :string(name, bar) => {
        width = max(@width(at, string_caption(name)), link_room[at])
        bays[bar].strings.push(Column { run: at, width })
      }
      :tie(from, to) => {
        bays[min(from, to)].ties_rightward.push(Column { run: at, width: @crossbar_room(at) })
        bays[max(from, to)].ties_leftward.insert(0, Column { run: at, width: column_spacing })
      }
      :link(_, _) => {}
    }
  }

  bays
}

// The distance from the first cable in a row to the last.
fn span(row: [Column]) -> Int { row.sum(column => column.width) - (row.last()?.width else 0) }

fn Drafter.place_bars(edit self) {
  var bar_end = 0, free_x = 0
  for bar, bay in @bays() {
    name = @sheet.bars[bar]
    name_width = text_width(name) + 10
    first = max(free_x, bar_end + bar_spacing + name_width + bar_overhang)
    above = span(bay.ties_leftward + bay.supplies + bay.ties_rightward)
    length = max(above, span(bay.strings))

    // Ties leave from the bar's ends, and the supplies and the strings are centered.
    slack = length - above
    var x = @place_columns(bar, bay.ties_leftward, first)
    x = @place_columns(bar, bay.supplies, x + slack / 2)
    x = @place_columns(bar, bay.ties_rightward, x + slack - slack / 2)
    free_x = max(x, @place_columns(bar, bay.strings, first + (length - span(bay.strings)) / 2))

    start = Point { x: first - bar_overhang, y: 0 }
    bar_end = first + length + bar_overhang
    @add_stroke(@wiring.bar_sections[bar], :bar(start, Point { x: bar_end, y: 0 }))
    @add_caption(name, start.x - name_width, -line_height / 2)
  }
}

// Returns where the next column could go.
fn Drafter.place_columns(edit self, bar: Size, row: [Column], first_x: Int) -> Int {
  var x = first_x
  for column in row {
    @columns[(column.run, bar)] = x
    x += column.width
  }

  x
}

// Gives each crossbar a lane. The first lane is at `first_y`, and each of the rest `step` further.
fn in_lanes(ends: [(Size, Int, Int)], first_y: Int, step: Int) -> List<Crossbar> {
  assigned = lanes.assign(ends.map(((_, a, b)) => Span { left: min(a, b), right: max(a, b) }))
  List.filled_by(ends.size, at => {
    (run, from_x, to_x) = ends[at]
    y = first_y + step * assigned[at]
    Crossbar { run, from: Point { x: from_x, y }, to: Point { x: to_x, y } }
  })
}

fn Drafter.route_ties(self) -> List<Crossbar> {
  var ends = List<(Size, Int, Int)>()
  for at, run in @sheet.runs {
    if run.route is :tie(from, to) { ends.push((at, @columns[(at, from)], @columns[(at, to)])) }
  }

  in_lanes(ends, -tie_lead, -lane_spacing)
}

fn Drafter.string_x(self, string: Size) -> Int { @columns[(string, @bar_of(string))] }

fn Drafter.route_links(self) -> List<Crossbar> {
  var ends = List<(Size, Int, Int)>(), depth = 0
  for at, run in @sheet.runs {
    if run.route is :string(_, _) { depth = max(depth, @string_depth(at)) }
    if run.route is :link(from, to) { ends.push((at, @string_x(from), @string_x(to))) }
  }

  in_lanes(ends, depth + link_lead, lane_spacing)
}

// A supply's equipment is above every tie that passes it.
fn Drafter.place_supplies(edit self, ties: [Crossbar]) {
  for at, run in @sheet.runs {
    :supply(bar) = run.route else continue
    foot = Point { x: @columns[(at, bar)], y: 0 }
    passing = ties.filter(tie => min(tie.from.x, tie.to.x) < foot.x < max(tie.from.x, tie.to.x))
    bottom = (passing.map(tie => tie.from.y - crossing_margin).min() else 0) - supply_lead
    @thread(at, foot.moved(:down, bottom - @length(at, :down)), :down, 0, foot)
    @add_stroke(@wiring.run_ends[at].last, :junction(foot))
  }
}

// How far below its bar a string ends. It stops at its last turbine, and doesn't dangle past it.
fn Drafter.string_depth(self, run: Size) -> Int {
  depth = string_lead + @length(run, :down)
  last = @sheet.equipment[@sheet.runs[run].equipment.last() else return depth]
  if last.kind.divides_cable { depth } else { depth - slot_length(last, :down) / 2 }
}

// A string that has links goes on down to the furthest of their lanes.
fn Drafter.place_strings(edit self, links: [Crossbar]) {
  link_ends = links.flat_map(link => [link.from, link.to]).group_by(end => end.x)
  for at, run in @sheet.runs {
    :string(name, _) = run.route else continue
    head = Point { x: @string_x(at), y: 0 }
    @add_stroke(@wiring.run_ends[at].first, :junction(head))
    @add_caption(string_caption(name), head.x + 12, 14)

    ends = if link_ends.get(head.x) is some(found) { found.sorted_by(end => end.y) } else { [] }
    @thread(at, head, :down, string_lead, ends.last() else head.moved(:down, @string_depth(at)))
    for i in 1..ends.size {
      @add_stroke(@wiring.run_ends[at].last, :junction(ends[i - 1]))
    }
  }
}

fn Drafter.place_ties(edit self, ties: [Crossbar]) {
  row = @column_row(route => route is not :string(_, _))
  for tie in ties {
    ends = @wiring.run_ends[tie.run]
    for (section, top) in [(ends.first, tie.from), (ends.last, tie.to)] {
      foot = Point { x: top.x, y: 0 }
      @add_stroke(section, :cable(top, foot))
      @add_stroke(section, :junction(foot))
    }

    @place_crossbar(tie, row)
  }
}

fn Drafter.place_links(edit self, links: [Crossbar]) {
  row = @column_row(route => route is :string(_, _))
  for link in links { @place_crossbar(link, row) }
}

// The x of each column on one side of the bars, in order.
fn Drafter.column_row(self, is_in_row: fn(Route) -> Bool) -> List<Int> {
  var row = List<Int>()
  for (run, _), x in @columns {
    if is_in_row(@sheet.runs[run].route) { row.push(x) }
  }

  row.sorted()
}

// Centers the equipment between the crossbar's left end and the next column in its row.
fn Drafter.place_crossbar(edit self, crossbar: Crossbar, row: [Int]) {
  Crossbar { run, from, to } = crossbar
  left = min(from.x, to.x)
  next = row[row.partition_point(x => x <= left)]
  margin = (next - left - @length(run, :right)) / 2
  if from.x < to.x {
    @thread(run, from, :right, margin, to)
  } else {
    @thread(run, from, :left, from.x - next + margin, to)
  }
}

// Draws a straight cable from `start` to `end`, with a run's equipment on it after `lead`.
fn Drafter.thread(edit self, run: Size, start: Point, heading: Heading, lead: Int, end: Point) {
  var cable_start = start, along = lead
  for at in @sheet.runs[run].equipment {
    item = @sheet.equipment[at]
    section = @wiring.circuit.devices[at].from
    half = footprint(item.kind).half
    center = start.moved(heading, along + slot_length(item, heading) / 2)
    @diagram.symbols.push(Symbol(at, item, center, heading))
    match item.kind {
      :source => cable_start = center.moved(heading, half)
      :turbine | :ground => @add_stroke(section, :junction(center))
      :transformer | :breaker | :switch => {
        @add_stroke(section, :cable(cable_start, center.moved(heading, -half)))
        cable_start = center.moved(heading, half)
      }
    }

    along += slot_length(item, heading)
  }

  @add_stroke(@wiring.run_ends[run].last, :cable(cable_start, end))
}

// Breaks each horizontal cable where a vertical one passes through it, and arches over the break.
fn Drafter.hop_over_crossings(edit self) {
  verticals = @diagram.strokes
    .filter_map(stroke => {
      if stroke.shape is :cable(from, to) and from.x == to.x {
        Rect.between(from, to)
      } else {
        none
      }
    })
    .sorted_by(cable => cable.left)

  for stroke in replace(edit @diagram.strokes, []) {
    cable = stroke.shape.area()
    if stroke.shape is not :cable(_, _) or cable.width() == 0 {
      @diagram.strokes.push(stroke)
      continue
    }

    y = cable.top
    var start = Point { x: cable.left, y }
    for other in verticals[verticals.partition_point(other => other.left <= cable.left)..] {
      if other.left >= cable.right { break }
      if not other.top < y < other.bottom { continue }
      crossing = Point { x: other.left, y }
      @add_stroke(stroke.section, :cable(start, crossing.moved(:left, hop_radius)))
      @add_stroke(stroke.section, :hop(crossing))
      start = crossing.moved(:right, hop_radius)
    }

    @add_stroke(stroke.section, :cable(start, Point { x: cable.right, y }))
  }
}

fn Drafter.add_stroke(edit self, section: Size, shape: diagram.Shape) {
  @diagram.strokes.push(Stroke { section, shape })
}

fn Drafter.add_caption(edit self, text: Str, left: Int, top: Int) {
  @diagram.captions.push(Caption { text, area: Rect.at(left, top, text_width(text), line_height) })
}
