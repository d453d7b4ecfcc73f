// Lays a farm out. The bars lie in a row along y = 0, in the sheet's order. Supplies come down to
// them from above, and strings hang below. The layout never looks at a switch's position or a step.
import ./diagram {
  Caption, Diagram, Stroke, Symbol, footprint, label_width, line_height, text_width,
}
import ./geometry { Heading, Point, Rect }
import ./sheet { Equipment, Run, Sheet }
import ./wiring { Wiring }

const symbol_spacing = 20  // bare cable between two symbols
const column_spacing = 40  // from a column's widest label to the next column's cable
const bar_overhang = 28    // from a bar's outermost cable to its end
const bar_spacing = 40     // from a bar's end to the next bar's name
const string_lead = 36     // from a bar to the first equipment below it, with room for a name
const supply_lead = 16     // from a bar to the last equipment above it

type Drafter {
  sheet: read Sheet,
  wiring: read Wiring,
  diagram: Diagram = Diagram {},
  columns: Map<Size, Int> = Map(),  // the x of each run's cable
}

// A vertical cable, with the room that it needs to its right.
type Column { run: Size, width: Int }

// The columns that meet one bar, from left to right.
type Bay { supplies: List<Column> = [], strings: List<Column> = [] }

pub fn lay_out(sheet: Sheet, wiring: Wiring) -> Diagram {
  var drafter = Drafter { sheet, wiring }
  drafter.place_bars()
  drafter.place_supplies()
  drafter.place_strings()
  drafter.diagram
}

fn string_caption(name: Str) -> Text { "String {name}" }

// The length of cable that a piece of equipment takes up. On a horizontal one, its label counts.
fn slot_length(item: Equipment, heading: Heading) -> Int {
  body = 2 * footprint(item.kind).half
  symbol_spacing + if heading == :down { body } else { max(body, label_width(item)) }
}

fn Drafter.length(self, run: Size, heading: Heading) -> Int {
  @sheet.runs[run].equipment.sum(at => slot_length(@sheet.equipment[at], heading))
}

fn Drafter.column(self, run: Size, caption: Str) -> Column {
  var width = 12 + text_width(caption)
  for at in @sheet.runs[run].equipment {
    width = max(width, Symbol(at, @sheet.equipment[at], Point { x: 0, y: 0 }, :down).label.right)
  }

  Column { run, width: width + column_spacing }
}

fn Drafter.bays(self) -> List<Bay> {
  var bays = List.filled(@sheet.bars.size, Bay {})
  for at, run in @sheet.runs {
    match run.route {
      :supply(bar) => bays[bar].supplies.push(@column(at, ""))
      :string(name, bar) => bays[bar].strings.push(@column(at, string_caption(name)))
      :link(_, _) | :tie(_, _) => {}
    }
  }

  bays
}

// The distance from the first cable in a row to the last.
fn span(row: [Column]) -> Int { row.sum(column => column.width) - (row.last()?.width else 0) }

fn Drafter.place_bars(edit self) {
  var bar_end = 0, free_x = 0
  for bar, bay in @bays() {
    name = @sheet.bars[bar]
    name_width = text_width(name) + 10
    first = max(free_x, bar_end + bar_spacing + name_width + bar_overhang)
    length = max(span(bay.supplies), span(bay.strings))
    free_x = max(
      @place_columns(bay.supplies, first + (length - span(bay.supplies)) / 2),
      @place_columns(bay.strings, first + (length - span(bay.strings)) / 2),
    )

    start = Point { x: first - bar_overhang, y: 0 }
    bar_end = first + length + bar_overhang
    shape: diagram.Shape = :bar(start, Point { x: bar_end, y: 0 })
    @diagram.strokes.push(Stroke { section: @wiring.bar_sections[bar], shape })
    @add_caption(name, start.x - name_width, -line_height / 2)
  }
}

// Returns where the next column could go.
fn Drafter.place_columns(edit self, row: [Column], first_x: Int) -> Int {
  var x = first_x
  for column in row {
    @columns[column.run] = x
    x += column.width
  }

  x
}

fn Drafter.place_supplies(edit self) {
  for at, run in @sheet.runs {
    if run.route is not :supply(_) { continue }
    foot = Point { x: @columns[at], y: 0 }
    @thread(at, foot.moved(:down, -supply_lead - @length(at, :down)), :down, 0, foot)
    @add_stroke(@wiring.run_ends[at].last, :junction(foot))
  }
}

// How far below its bar a string ends. It stops at its last turbine, and doesn't dangle past it.
fn Drafter.string_depth(self, run: Size) -> Int {
  depth = string_lead + @length(run, :down)
  last = @sheet.equipment[@sheet.runs[run].equipment.last() else return depth]
  if last.kind.divides_cable { depth } else { depth - slot_length(last, :down) / 2 }
}

fn Drafter.place_strings(edit self) {
  for at, run in @sheet.runs {
    :string(name, _) = run.route else continue
    head = Point { x: @columns[at], y: 0 }
    @add_stroke(@wiring.run_ends[at].first, :junction(head))
    @add_caption(string_caption(name), head.x + 12, 14)
    @thread(at, head, :down, string_lead, head.moved(:down, @string_depth(at)))
  }
}

// Draws a straight cable from `start` to `end`, with a run's equipment on it after `lead`.
fn Drafter.thread(edit self, run: Size, start: Point, heading: Heading, lead: Int, end: Point) {
  var cable_start = start, along = lead
  for at in @sheet.runs[run].equipment {
    item = @sheet.equipment[at]
    section = @wiring.circuit.devices[at].from
    half = footprint(item.kind).half
    center = start.moved(heading, along + slot_length(item, heading) / 2)
    @diagram.symbols.push(Symbol(at, item, center, heading))
    match item.kind {
      :source => cable_start = center.moved(heading, half)
      :turbine | :ground => @add_stroke(section, :junction(center))
      :transformer | :breaker | :switch => {
        @add_stroke(section, :cable(cable_start, center.moved(heading, -half)))
        cable_start = center.moved(heading, half)
      }
    }

    along += slot_length(item, heading)
  }

  @add_stroke(@wiring.run_ends[run].last, :cable(cable_start, end))
}

fn Drafter.add_stroke(edit self, section: Size, shape: diagram.Shape) {
  @diagram.strokes.push(Stroke { section, shape })
}

fn Drafter.add_caption(edit self, text: Str, left: Int, top: Int) {
  @diagram.captions.push(Caption { text, area: Rect.at(left, top, text_width(text), line_height) })
}
