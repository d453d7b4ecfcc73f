import graph
import ./farms { Plan }
import ./setup { Setup }

fn is_hopping(over: diagram.Shape, under: diagram.Shape) -> Bool {
  over is :hop(at) and under is :cable(from, to) and from.x == at.x and to.x == at.x
}

// Cables that touch are in one section, and all the cables of a section touch.
fn expect_true_to_wiring(drawn: Diagram, wired: Wiring) {
  var joined = graph.UnionFind.new()
  for i, a in drawn.strokes {
    for j, b in drawn.strokes[..i] {
      if is_hopping(a.shape, b.shape) or is_hopping(b.shape, a.shape) { continue }
      if a.shape.area().touches(b.shape.area()) { _ = joined.union(i, j) }
      if a.section != b.section { expect not a.shape.area().grown(4).touches(b.shape.area()) }
    }
  }

  expect Set.of(joined.labels(drawn.strokes.size)).size == wired.circuit.section_count
  expect Set.of(drawn.strokes.map(stroke => stroke.section)).size == wired.circuit.section_count
}

// Each symbol touches the sections that it's wired to, and nothing else touches anything.
fn expect_legible(drawn: Diagram, wired: Wiring) {
  texts = drawn.symbols.map(symbol => symbol.label) + drawn.captions.map(caption => caption.area)
  areas = texts + drawn.symbols.map(symbol => symbol.body)
  for i, area in areas { expect not areas[..i].any(other => other.touches(area)) }
  for area in texts {
    expect not drawn.strokes.any(stroke => stroke.shape.area().touches(area))
  }

  for symbol in drawn.symbols {
    device = wired.circuit.devices[symbol.equipment]
    touching = drawn.strokes.filter(stroke => stroke.shape.area().touches(symbol.body))
    expect Set.of(touching.map(stroke => stroke.section)) == Set.of([device.from, device.to])
  }
}

// A joint has a dot, unless it's only a corner, so that it can't be taken for a crossing.
fn expect_dotted_joints(drawn: Diagram) {
  dots = drawn.strokes.filter_map(stroke => if stroke.shape is :junction(at) { at } else { none })
  lines =
    drawn.strokes.map(stroke => stroke.shape).filter(shape => shape is :bar(_, _) | :cable(_, _))
  for shape in lines {
    :cable(from, to) = shape else continue
    for end in [from, to] {
      meeting = lines.map(line => line.area()).filter(area => area.touches(Rect.between(end, end)))
      ways = meeting.sum(
        area => [
          area.left < end.x,
          end.x < area.right,
          area.top < end.y,
          end.y < area.bottom,
        ].count(is_way => is_way)
      )
      if ways > 2 { expect dots.has(end) }
    }
  }
}

// A bar's own name is just left of it, and a string's is just right of where it leaves its bar.
fn expect_true_captions(parsed: Sheet, drawn: Diagram, wired: Wiring) {
  bars = drawn.strokes
    .filter(stroke => stroke.shape is :bar(_, _))
    .sorted_by(bar => bar.shape.area().left)
  expect bars.map(bar => bar.section) == wired.bar_sections
  for at, bar in bars {
    left = bar.shape.area().left
    expect caption_near(drawn, Point { x: left - 12, y: 0 }) == parsed.bars[at]
  }

  for run in parsed.runs {
    :string(name, _) = run.route else continue
    first = run.equipment.first() else continue
    symbol =
      drawn.symbols.first_where(symbol => symbol.equipment == first) else panic("it has a symbol")
    expect caption_near(drawn, Point { x: symbol.center.x + 16, y: 20 }) == "String {name}"
  }
}

fn caption_near(drawn: Diagram, point: Point) -> Text {
  drawn.captions.first_where(caption => caption.area.touches(Rect.between(point, point)))?.text
    else ""
}

fn expect_sound_layout(text: Str) {
  setup = Setup(text)
  drawn = setup.lay_out()
  expect drawn.symbols.map(symbol => symbol.equipment).sorted()
    == List.filled_by(setup.sheet.equipment.size, at => Size(at))
  expect_true_to_wiring(drawn, setup.wiring)
  expect_legible(drawn, setup.wiring)
  expect_dotted_joints(drawn)
  expect_true_captions(setup.sheet, drawn, setup.wiring)
}

test "any farm is drawn true to its wiring, with nothing overlapping" (plan: Plan) {
  expect_sound_layout(plan.farm().text)
}

test "a busy farm is drawn true to its wiring, with nothing overlapping" (seed: u64) {
  expect_sound_layout(farms.busy_plan(seed).farm().text)
}

test "a link's label clears a turbine at the end of the longest string" {
  expect_sound_layout(
    "bar W\nstring A from W\nturbine A1\nstring B from W\nlink A to B\nswitch LAB"
  )
}

test "a farm is drawn true when everything is linked and tied to everything else" {
  var text = ""
  for i in 0..4 {
    text.add("bar B{i}\nsource G{i} to B{i}\nstring S{i} from B{i}\nbreaker Q{i}\nturbine W{i}\n")
  }

  for i in 0..4 {
    for j in 0..4 {
      if i == j { continue }
      text.add("link S{i} to S{j}\nswitch L{i}{j}\nground GL{i}{j}\ntransformer TL{i}{j}\n")
      text.add("tie B{i} to B{j}\nturbine WT{i}{j}\nbreaker QT{i}{j}\n")
    }
  }

  expect_sound_layout(text)
}

test "a link hops over the end of a string that it isn't joined to" {
  strokes = Setup(farms.crossing_farm("breaker Q_")).lay_out().strokes
  expect strokes.count(stroke => stroke.shape is :hop(_)) == 1
}

test "bare bars, empty strings and wide names are laid out" {
  expect_sound_layout("bar A")
  expect_sound_layout("bar A\nbar B\nstring {"風".repeat(40)} from A\nstring T from B")
}

test "a supply comes down to its bar, and a string hangs from it in order" {
  setup = Setup("bar W\nsource G to W\nbreaker Q\nstring A from W\nturbine A1\nturbine A2")
  heights = setup.lay_out().symbols.map(symbol => symbol.center.y)
  expect heights[0] < heights[1] < 0 < heights[2] < heights[3]
}
