import ./farms
import ./scenes { Framing, Scene, color_of, each_scene, spots_along, state_along }
import ./viewer { Color, Mark, Picture, Spot }
import ./circuit { Device, Kind }
import ./diagram { Symbol }
import ./crop
import ./panel

// A panel's thumbnail. It works out for itself where the farm should land on the gray ground.
data Thumbnail { farm: Rect, ground: List<Spot>, marks: List<Mark> }

fn thumbnail(scene: Scene) -> Thumbnail {
  marks = scene.picture.marks.filter(mark => mark.part() == "locator")
  Thumbnail { farm: crop.whole_page(scene.diagram), ground: marks[0].spots, marks }
}

fn Thumbnail.picture(self) -> Picture {
  Picture { page: @marks[0].area, marks: @marks, words: [], view: none }
}

fn Thumbnail.spot(self, point: Point) -> Spot {
  (corner, far) = (@ground[0], @ground[2])
  Spot {
    x: (
      corner.x + (far.x - corner.x) * F64(point.x - @farm.left) / F64(@farm.width()) + 1e-9
    ).floor(),
    y: (
      corner.y + (far.y - corner.y) * F64(point.y - @farm.top) / F64(@farm.height()) + 1e-9
    ).floor(),
  }
}

fn open_switches(scene: Scene) -> List<(Symbol, Kind)> {
  scene.diagram.symbols.filter_map(symbol => {
    Device { kind, position, .. } = scene.frame.board.circuit.devices[symbol.equipment]
    if kind is :breaker | :switch and position == :open { (symbol, kind) } else { none }
  })
}

// Each line that the thumbnail should have: its two ends, and its color.
fn expected_lines(scene: Scene) -> List<(Point, Point, Color)> {
  var lines = List<(Point, Point, Color)>()
  for stroke in scene.diagram.strokes {
    color = color_of(scene.state_of(stroke.section))
    match stroke.shape {
      :bar(from, to) | :cable(from, to) => lines.push((from, to, color))
      :hop(at) => lines.push((Point { ..at, x: at.x - 9 }, Point { ..at, x: at.x + 9 }, color))
      :junction(_) => {}
    }
  }

  for symbol in scene.diagram.symbols {
    device = scene.frame.board.circuit.devices[symbol.equipment]
    (first, second) = (color_of(scene.state_of(device.from)), color_of(scene.state_of(device.to)))
    half = footprint(device.kind).half
    match device.kind {
      :turbine => lines.push((symbol.center, symbol.at(0, 34), first))
      :ground => {}
      :breaker | :switch if device.position == :open => {}
      :transformer => {
        lines.push((symbol.at(-half, 0), symbol.center, first))
        lines.push((symbol.center, symbol.at(half, 0), second))
      }
      :source | :breaker | :switch => {
        lines.push((symbol.at(-half, 0), symbol.at(half, 0), first))
      }
    }
  }

  lines
}

fn expect_true_thumbnail(scene: Scene) {
  small = thumbnail(scene)
  shown = small.marks
    .filter(mark => mark.stroke() is some(:red | :blue | :green))
    .map(
      mark => "{mark.spots[0]} to {mark.spots[mark.spots.size - 1]} in {mark.stroke() else :white}"
    )
  expected = expected_lines(scene)
    .map(((from, to, color)) => "{small.spot(from)} to {small.spot(to)} in {color}")
  expect shown.sorted() == expected.sorted()

  // The clear patch is the panel's window, and the last ink that's drawn is a frame around it.
  Rect { left, top, right, bottom } = scene.view.window
  corners =
    [Point { x: left, y: top }, Point { x: right, y: bottom }].map(point => small.spot(point))
  patch = small.marks[1]
  expect [patch.spots[0], patch.spots[2]] == corners
  frame = small.marks[2..].filter(mark => not is_cable(mark))
  expect frame.all(mark => mark.stroke() == :dark) and small.marks.last_items(frame.size) == frame

  // It's whole and 2 pixels out, unless it has to make way for the wiring.
  wiring = wiring_areas(scene).map(area => area.grown(1))
  if has_warning(scene)
      or not patch.area.grown(2).sides().any(side => wiring.any(area => area.touches(side))) {
    expect frame.map(mark => mark.area) == [patch.area.grown(3)]
  } else {
    expect_frame_near(patch.area, frame, wiring)
  }
}

// Each side is within 4 pixels of its usual place. Only the wiring breaks it, and at least a third
// of it shows, unless it's tiny.
fn expect_frame_near(patch: Rect, frame: [Mark], wiring: [Rect]) {
  pieces = frame.flat_map(pieces_of)
  lanes = patch.grown(2).sides().map(side => side.grown(4))
  expect pieces.all(piece => lanes.any(lane => lane.contains(piece)))
  for which in Side.all {
    side = patch.grown(-2).side(which)
    if length(side) < 40 or patch.width() < 10 or patch.height() < 10 { continue }
    (is_upright, lane) = (which is :left | :right, patch.grown(2).side(which).grown(4))
    own = pieces.filter(piece => lane.contains(piece) and (piece.width() == 0) == is_upright)
    expect 3 * own.sum(length) >= length(side)
    for along in 0..=length(side) {
      here = if is_upright {
        Rect.at(own[0].left, side.top + along, 0, 0)
      } else {
        Rect.at(side.left + along, own[0].top, 0, 0)
      }

      expect own.any(piece => piece.contains(here)) or wiring.any(area => area.contains(here))
    }
  }
}

fn expect_true_thumbnails(text: Str) {
  var grounds = List<List<Spot>>()
  each_scene(text, :cropped, scene => {
    expect_true_thumbnail(scene)
    grounds.push_unique(thumbnail(scene).ground)
  })

  expect grounds.size == 1
}

test "the thumbnail stays put, and shows each state, each open switch and the window" {
  expect_true_thumbnails(scenes.showroom)
}

test "a busy farm's thumbnail stays put, and shows its states, gaps and window" (seed: u64) {
  expect_true_thumbnails(farms.busy_plan(seed).safe_farm().text)
}

test "the thumbnail's lines are of the kinds that the key shows" {
  text = "bar W\nsource Grid to W\nbreaker Q\nground G\nopen Q\nclose G"
  var seen = List<State?>()
  each_scene(text, :whole, scene => {
    :bar(from, to) = scene.diagram.strokes[0].shape else panic("the bar is laid out first")
    small = thumbnail(scene)
    seen.push(state_along(scene.picture, spots_along(small.spot(from), small.spot(to))))
  })

  expect seen == [:live, :isolated, :grounded]
}

// Every other string is grounded, and the rest are live until the step isolates them.
fn crowded_farm() -> Text {
  var text = "bar W\nsource Grid to W\nbreaker Q\n"
  for at in 0..150 {
    (breaker, ground) = if at % 2 == 0 { ("open", "closed") } else { ("closed", "open") }
    text.add("string S{at} from W\nbreaker Q{at} {breaker}\nground G{at} {ground}\n")
    for turbine in 0..6 { text.add("turbine T{at}-{turbine}\n") }
  }

  text + "open Q"
}

test "where a crowded thumbnail's lines overlap, a ground never hides a line that isn't grounded" {
  each_scene(crowded_farm(), :whole, scene => {
    small = thumbnail(scene)
    picture = small.picture()
    for (from, to, color) in expected_lines(scene) {
      spots = spots_along(small.spot(from), small.spot(to))
      if color == :green or spots.size < 2 { continue }
      seen = spots.map(at => picture.color_at(at))
      expect if color == :red {
        seen.all(each => each == :red)
      } else {
        seen[0] is some(:blue | :red)
      }
    }
  })
}

test "a crossing is an arch in the thumbnail too, so that it can't pass for a joint" {
  each_scene(farms.crossing_farm("breaker Q_") + "source G to W", :whole, scene => {
    [crossing] = scene.diagram.strokes.filter_map(stroke => if stroke.shape is :hop(at) {
      at
    } else {
      none
    }) else panic("the links cross once")

    at = thumbnail(scene).spot(crossing)
    expect [-1.6, 1.6].all(x => scene.picture.color_at(at.plus(x, 0.5)) == :white)
    expect [-1.6, 1.6].all(x => scene.picture.color_at(at.plus(x, -3.5)) == :red)
  })
}

const warning = "Overview only: gaps may not show."

fn has_warning(scene: Scene) -> Bool { scene.picture.words.any(words => words.text == warning) }

test "a thumbnail that's too small for its open links says that it's only an overview" {
  var warnings = List<Bool>()
  each_scene(farms.wide_farm(64), each(Framing.all), scene => warnings.push(has_warning(scene)))
  expect warnings == [true, true]
}

// The colors in each pixel along an open breaker or switch: on the cable's line, and on its edges.
fn colors_in_gap(
  small: Thumbnail,
  picture: Picture,
  symbol: Symbol,
  kind: Kind,
) -> List<List<Color?>> {
  half = footprint(kind).half
  (x, y) = if symbol.heading == :down { (1.0, 0.0) } else { (0.0, 1.0) }
  spots_along(small.spot(symbol.at(-half, 0)), small.spot(symbol.at(half, 0))).map(
    at => [-2.5, -1.5, -0.5, 0.5, 1.5, 2.5].map(out => picture.color_at(at.plus(x * out, y * out)))
  )
}

// A gap has to be longer than the 3 pixels between an isolated cable's dashes, and free of ink.
fn expect_visible_gaps(scene: Scene) {
  small = thumbnail(scene)
  picture = small.picture()
  for (symbol, kind) in open_switches(scene) {
    gap = colors_in_gap(small, picture, symbol, kind)
    expect gap.size >= 4
    expect gap.join([]).all(color => color is some(:white | :pale))
  }
}

fn is_cable(mark: Mark) -> Bool { mark.stroke() is some(:red | :blue | :green | :yellow) }

fn box_around(from: Spot, to: Spot) -> Rect {
  [a, b] = [from, to].map(at => Point { x: pixel(at.x), y: pixel(at.y) }) else panic("two spots")
  Rect.between(a, b)
}

fn pieces_of(mark: Mark) -> List<Rect> {
  List.filled_by(mark.spots.size - 1, i => box_around(mark.spots[i], mark.spots[i + 1]))
}

fn pixel(place: F64) -> Int { place.round().to_int() else panic("not a coordinate") }

// All that belongs to the wiring: each line's ink, with some clear paper beside a thin one, and the
// same at each gap.
fn wiring_areas(scene: Scene) -> List<Rect> {
  small = thumbnail(scene)
  lines = expected_lines(scene).map(((from, to, _)) => (from, to))
  gaps = open_switches(scene).map(((symbol, kind)) => {
    half = footprint(kind).half
    (symbol.at(-half, 0), symbol.at(half, 0))
  })

  small.marks.filter(is_cable).map(mark => mark.area)
    + (lines + gaps).map(((from, to)) => box_around(small.spot(from), small.spot(to)).grown(3))
}

// Past the gray ground and the clear patch, nothing is painted on or beside a cable or a gap.
fn expect_uncovered_wiring(scene: Scene) {
  wiring = wiring_areas(scene)
  for mark in thumbnail(scene).marks[2..].filter(mark => not is_cable(mark)) {
    inked: List<Rect> = if mark.stroke() is none {
      [mark.area]
    } else {
      pieces_of(mark).map(piece => piece.grown(1))
    }

    for area in inked {
      expect wiring.filter_map(each => viewer.overlap(each, area)) == []
    }
  }
}

// It's just below the thumbnail's ink, and above the note and the findings.
fn expect_warning_in_place(scene: Scene) {
  [line] = scene.picture.words.filter(words => words.text == warning) else panic("it's there once")
  marks = thumbnail(scene).marks
  ground = marks[0].area
  expect line.color == :dark and scene.picture.page.contains(line.area)
  expect line.area.left <= (ground.left + ground.right) / 2 <= line.area.right
  expect marks.all(mark => mark.area.bottom < line.area.top) and line.area.top <= ground.bottom + 12
  expect line.area.right < scene.view.frame.left
  for words in scene.picture.words {
    if words.part.is_empty() and words.color != :white {
      expect words.area.top >= line.area.bottom + 12
    }
  }

  expect not scene.account.entry().contains(warning)
}

// Returns whether the sheet's panels have the warning, which they all have to agree on.
fn expect_gaps_or_warning(text: Str) -> Bool {
  var warnings = List<Bool>()
  for framing in Framing.all {
    each_scene(text, framing, scene => {
      if has_warning(scene) {
        expect_warning_in_place(scene)
      } else {
        expect_visible_gaps(scene)
        expect_uncovered_wiring(scene)
      }

      warnings.push_unique(has_warning(scene))
    })
  }

  expect warnings.size == 1
  warnings[0]
}

// Few whole plans are small enough to go without the warning, so this keeps only some of the runs.
fn trimmed_farm(seed: u64) -> Text {
  var plan = farms.busy_plan(seed)
  plan.runs.truncate(Int(seed % 13))
  plan.safe_farm().text
}

test "a thumbnail shows every cable, and the gap at every open breaker and switch, or warns" (
  seed: u64,
) {
  _ = expect_gaps_or_warning(trimmed_farm(seed))
}

test "some trimmed farms get the overview warning, and some don't" {
  warned = List.filled_by(20, seed => trimmed_farm(u64(seed))).count(expect_gaps_or_warning)
  expect 5 <= warned <= 15
}

// One string of open breakers, with a ground between each two, since that makes the thickest line.
fn tall_farm(breakers: Int) -> Text {
  parts = List.filled_by(breakers, at => "breaker Q{at} open\nground G{at} closed\n")
  "bar W\nsource Grid to W\nstring A from W\n{parts.join("")}open G0: Tell control."
}

test "a farm gets the warning once it's too wide or too tall, and shows its gaps until then" {
  size = each([1, 2, 3, 4, 5, 6, 7, 8, 9, 10, 16, 32, 64])
  expect expect_gaps_or_warning(farms.wide_farm(size)) == (size > 8)
  expect expect_gaps_or_warning(tall_farm(size)) == (size > 8)
}

test "the warning starts where README.md says, whatever the switches' positions" {
  position = each("open", "closed")
  var widths = List<Int>()
  for letters in 100..125 {
    text = "bar W\nsource Grid to W\nstring A from W\nbreaker {"Q".repeat(letters)} {position}"
    each_scene(text, :whole, scene => {
      expect has_warning(scene) == (scene.window.width() > 1152)
      widths.push(scene.window.width())
    })
  }

  expect widths[0] < 1152 < widths[widths.size - 1]
}

test "the window's frame doesn't bridge an open link that it runs along" {
  // The turbines put the link just below the window around QA.
  turbines = List.filled_by(3, at => "turbine A{at}\n").join("")
  text = "bar W\nsource Grid to W\nstring A from W\nbreaker QA\n{turbines}string B from W\n"
    + "link A to B\nswitch L open\nclose QA"
  each_scene(text, :cropped, scene => {
    link = scene.diagram.symbols[scene.diagram.symbols.size - 1]
    gap = colors_in_gap(thumbnail(scene), scene.picture, link, :switch)
    expect not gap.join([]).has(:dark)
  })
}

test "the window's frame doesn't hide an isolated link that it runs along" {
  text = """
    bar W
    source Grid to W
    string A from W
    breaker QA
    turbine A1
    string B from W
    breaker QB
    turbine B1
    switch SB1
    turbine B2
    switch SB2
    string C from W
    breaker QC
    turbine C1
    link C to A
    switch LCA0 open
    open QA
    open SB2
    open QB
    """

  each_scene(text, :cropped, scene => {
    if scene.frame.number != 3 { return }
    :cable(from, to) = scene.diagram.strokes[scene.diagram.strokes.size - 1].shape
      else panic("the link's half on string A is laid out last")
    small = thumbnail(scene)
    spots = spots_along(small.spot(from), small.spot(to))
    expect not has_warning(scene) and state_along(scene.picture, spots) == :isolated
    expect not spots.any(at => scene.picture.color_at(at) == :dark)
  })
}

// Gaps run both ways here, in cables of all three states.
const gapped_farm = """
  bar W
  source Grid to W
  string A from W
  breaker QA open
  ground GA closed
  switch SA open
  string B from W
  link A to B
  breaker QL open
  switch SL open
  """

// Here there are turbines, a tie and a hop as well, and the cables are as close as they can be
// without a warning.
const tight_farm = """
  bar W
  bar E
  source Grid to W
  tie W to E
  breaker QT open
  string A from W
  breaker QA open
  {List.filled_by(7, at => "turbine A{at}").join("\n")}
  string B from W
  breaker QB open
  ground GB closed
  {List.filled_by(6, at => "turbine B{at}").join("\n")}
  string C from E
  string D from E
  breaker QD open
  link A to C
  link B to D
  """

// A starting panel may be given any window, so this slides each of its sides over the whole farm.
fn slide_window(text: Str, stride: Int, check: fn(Scene)) {
  each_scene(text, :whole, whole => {
    expect not has_warning(whole)
    Scene { sheet, diagram, frame, account, window: page, .. } = whole
    for inset in 1..max(page.width(), page.height()) by stride {
      (x, y) = (min(inset, page.width() - 1), min(inset, page.height() - 1))
      for window in [
        Rect { ..page, left: page.left + x },
        Rect { ..page, right: page.right - x },
        Rect { ..page, top: page.top + y },
        Rect { ..page, bottom: page.bottom - y },
      ] {
        picture = viewer.view(panel.render(sheet, diagram, frame, account, window))
        scene = Scene { ..whole, window, picture, view: picture.view else panic("it has a view") }
        expect_true_thumbnail(scene)
        expect_visible_gaps(scene)
        expect_uncovered_wiring(scene)
        check(scene)
      }
    }
  })
}

test "wherever the window is, its frame keeps off the gaps and the cables" {
  slide_window(gapped_farm, 2, expect_unbroken_cables)
}

// A pixel of this thumbnail is nearly 4 of the farm's.
test "the window's frame keeps off the gaps and the cables where there's least room for it" {
  set_time_limit(120s)
  slide_window(tight_farm, 3, _ => {})
}

// Where nothing hops over it, a cable has its own colors all along. An isolated one has its dashes.
fn expect_unbroken_cables(scene: Scene) {
  small = thumbnail(scene)
  picture = small.picture()
  for (from, to, color) in expected_lines(scene) {
    if color == :blue { continue }
    for at in spots_along(small.spot(from), small.spot(to)) {
      expect picture.color_at(at) is some(:red | :green | :yellow)
    }
  }
}
