import math { pi }
import ./circuit { Kind, Position }
import ./drills
import ./farms
import ./geometry { Heading }
import ./scenes { Framing, Scene, color_of, each_scene, spots_along, state_along }
import ./setup { Setup }
import ./viewer { Color, Picture, Spot }

test "no two states share a color, or look alike without color" (a: State, b: State) {
  if a == b { return }
  expect look(a).color != look(b).color
  expect (look(a).dashes, look(a).core is none) != (look(b).dashes, look(b).core is none)
}

// What's in the group of conductors for one state.
fn group(svg: Str, state: State) -> Str {
  (svg.cut_text("<g class=\"{state.name}\">").1 else "").cut_text("</g>").0
}

test "every cable is drawn once, in its section's state" (seed: u64) {
  setup = Setup(farms.busy_plan(seed).safe_farm().text)
  drawn = setup.lay_out()
  _ = setup.play(frame => {
    if frame.number > 4 { return }
    svg = draw(setup.sheet, drawn, frame.board, drawn.area()).into_text()
    for state in State.all {
      pieces = Set.of(group(svg, state).replace("'", "M").replace("\"", "M").split('M').list())
      for stroke in drawn.strokes {
        expect pieces.has(outline(stroke.shape)[1..])
          == (frame.board.states[stroke.section] == state)
      }
    }
  })
}

test "turbines and windings take their own side's state, and switches show their positions" {
  setup = Setup("""
    bar W
    string A from W
    ground G closed
    transformer T
    turbine A1
    breaker Q open
    """)
  drawn = setup.lay_out()
  svg = draw(setup.sheet, drawn, setup.starting_board(), drawn.area()).into_text()
  windings = (svg.cut_text("class='transformer'").1 else "").cut_text("</g>").0
  rotor = (svg.cut_text("class='turbine'").1 else "").cut_text("</g>").0
  expect windings.contains(look(:grounded).color) and windings.contains(look(:isolated).color)
  expect rotor.contains(look(:isolated).color) and not rotor.contains(look(:grounded).color)
  expect svg.contains(">G<tspan fill='{faint_ink}'> closed<")
  expect svg.contains(">Q<tspan fill='{faint_ink}'> open<")
}

test "a highlight is broken at an open switch, and not at a closed one" (
  position: circuit.Position,
) {
  setup = Setup("bar W\nstring A from W\nbreaker Q {position.name}")
  focus = Focus { sections: Set.of([0, 1]) }
  svg = highlight(setup.lay_out(), setup.starting_board(), focus, Set(), "#fc0").into_text()
  expect svg.contains("d='' stroke='#fff'") == (position == :closed)
}

// Reads each conductor along its length, except where a symbol or a hop may lie over it.
fn expect_true_conductors(scene: Scene) {
  in_line = scene.diagram.symbols.filter(
    symbol => scene.sheet.equipment[symbol.equipment].kind.divides_cable
  )
  hops = scene.diagram.strokes.filter(stroke => stroke.shape is :hop(_))
  covers = in_line.map(symbol => scene.on_page(symbol.body.grown(4)))
    + hops.map(hop => scene.on_page(hop.shape.area().grown(3)))

  inside = scene.view.frame.grown(-6)
  for stroke in scene.diagram.strokes {
    is_cut = not inside.contains(scene.on_page(stroke.shape.area()))
    state = scene.state_of(stroke.section)
    area = scene.on_page(stroke.shape.area().grown(6))
    picture = scene.picture.near(area)
    match stroke.shape {
      :bar(from, to) | :cable(from, to) => {
        nearby = covers.filter(cover => cover.touches(area))
        spots = spots_along(scene.spot(from), scene.spot(to))
          .filter(at => at.is_in(inside) and not nearby.any(cover => at.is_in(cover)))
        if is_cut and spots.size < 8 { continue }  // That's less than a dash and a gap.
        expect (stroke.shape, state_along(picture, spots)) == (stroke.shape, state)
      }
      _ if is_cut => {}
      :junction(at) => {
        expect picture.color_at(scene.spot(at).plus(-3.3, -3.3)) == color_of(state)
      }
      :hop(at) => expect_arch(picture, scene.spot(at), state)
    }
  }
}

fn is_blank(color: Color?) -> Bool { color is some(:white | :pale) }

// A hop goes over the other cable in its own state, and leaves clear paper where a joint would be.
fn expect_arch(picture: Picture, crossing: Spot, state: State) {
  arch = viewer.arc(crossing, 9.0, pi, pi).filter(at => (at.x - crossing.x).abs() > 4.0)
  expect state_along(picture, arch[1..arch.size - 1]) == state
  for y in [0.0, -1.0] {
    expect [-4.5, 4.5].all(x => is_blank(picture.color_at(crossing.plus(x, y))))
  }
}

test "each bar, cable, joint and hop is inked in its section's state" (framing: Framing) {
  var seen = Set<(Int, State)>()
  each_scene(scenes.showroom, framing, scene => {
    expect_true_conductors(scene)
    for stroke in scene.diagram.strokes {
      kind = match stroke.shape {
        :bar(_, _) => 0
        :cable(_, _) => 1
        :junction(_) => 2
        :hop(_) => 3
      }

      seen.add((kind, scene.state_of(stroke.section)))
    }
  })

  expect seen.size == 4 * 3
}

test "on a busy farm, each bar, cable, joint and hop is inked in its section's state" (seed: u64) {
  each_scene(farms.busy_plan(seed).safe_farm().text, :cropped, expect_true_conductors)
}

// A symbol's surroundings. Distances are along its cable and across it, from its center.
data CloseUp { scene: read Scene, symbol: Symbol, picture: Picture }

fn CloseUp.spot(self, along: Int, across: Int) -> Spot { @scene.spot(@symbol.at(along, across)) }

fn CloseUp.color(self, along: Int, across: Int) -> Color? {
  @picture.color_at(@spot(along, across))
}

// A breaker is a square, which is filled if it's closed and hollow if it's open.
fn CloseUp.breaker_position(self) -> Position? {
  if not [(-8, 0), (8, 0), (0, -8), (0, 8)].all(((x, y)) => @color(x, y) == :dark) { return none }
  match @color(0, 0) {
    some(:dark) => :closed
    some(:white) => :open
    else => none
  }
}

// A closed blade runs all the way to its contact. An open one leaves clear paper before it, and
// crosses the spots that are `aside`.
fn CloseUp.blade_position(self, hinge: Spot, contact: Spot, aside: [Spot]) -> Position? {
  way = List.filled_by(9, i => @picture.color_at(hinge.toward(contact, F64(i) / 10.0)))
  is_aside = aside.any(at => @picture.color_at(at) == :dark)
  if way.all(color => color == :dark) and not is_aside { return :closed }
  if way[0] == :dark and way[5..8].all(is_blank) and is_aside { :open } else { none }
}

// The short cable that leads off to a turbine or a ground switch.
fn CloseUp.lead_state(self) -> State? {
  state_along(@picture, spots_along(@spot(0, 3), @spot(0, 12)))
}

// `side` is -1 for the first winding and 1 for the second. Only its outer half is read, since the
// other overlaps its neighbor.
fn CloseUp.winding_state(self, side: Int) -> State? {
  center = @spot(8 * side, 0)
  outward = @spot(9 * side, 0)
  angle = (outward.y - center.y).atan2(outward.x - center.x)
  state_along(@picture, viewer.arc(center, 12.0, angle - 1.3, 2.6))
}

fn expect_true_symbol(near: CloseUp, device: Device) {
  (from, to) = (near.scene.state_of(device.from), near.scene.state_of(device.to))
  match device.kind {
    :source => { expect near.color(0, 15) == :red }
    :breaker => { expect near.breaker_position() == device.position }
    :switch => {
      aside = spots_along(near.spot(-9, -8), near.spot(9, -8))
      expect near.blade_position(near.spot(-13, 0), near.spot(13, 0), aside) == device.position
    }
    :ground => {
      aside = spots_along(near.spot(-8, 16), near.spot(-8, 36))
      expect near.blade_position(near.spot(0, 36), near.spot(0, 16), aside) == device.position
      expect near.lead_state() == from
      expect [(0, 42), (-9, 45), (9, 45)].all(((x, y)) => near.color(x, y) == :dark)
    }
    :turbine => {
      body: Color = match from {
        :live => :red
        :isolated => :white
        :grounded => :yellow
      }

      expect near.lead_state() == from and near.color(0, 49) == color_of(from)
      expect near.picture.color_at(near.spot(0, 34).plus(0.0, 10.0)) == body
    }
    :transformer => {
      expect (near.winding_state(-1), near.winding_state(1)) == (from, to)
    }
  }
}

fn expect_true_symbols(scene: Scene) {
  for symbol in scene.diagram.symbols {
    if not scene.view.window.contains(symbol.body.grown(4)) { continue }
    picture = scene.picture.near(scene.on_page(symbol.body.grown(4)))
    device = scene.frame.board.circuit.devices[symbol.equipment]
    expect_true_symbol(CloseUp { scene, symbol, picture }, device)
  }
}

// The diagram's text is the labels and captions that fit in the window, each in its own place.
fn expect_true_labels(scene: Scene) {
  labels = scene.diagram.symbols.map(symbol => {
    device = scene.frame.board.circuit.devices[symbol.equipment]
    position = if device.kind.is_switch { " {device.position.name}" } else { "" }
    Caption { text: scene.sheet.equipment[symbol.equipment].name + position, area: symbol.label }
  })

  expected =
    (labels + scene.diagram.captions).filter(label => scene.view.window.contains(label.area))
  shown = scene.picture.words.filter(words => words.part == "diagram")
  expect shown.map(words => words.text) == expected.map(label => label.text)
  for at, words in shown {
    expect words.color == :dark and scene.on_page(expected[at].area).contains(words.area)
  }
}

test "each symbol and label shows its position and its state, whichever way its cable runs" (
  framing: Framing,
) {
  var positions = Set<(Kind, Heading, Position)>(), states = Set<(Kind, Heading, State, State)>()
  each_scene(scenes.showroom, framing, scene => {
    expect_true_symbols(scene)
    expect_true_labels(scene)
    for symbol in scene.diagram.symbols {
      Device { kind, from, to, position } = scene.frame.board.circuit.devices[symbol.equipment]
      if kind.is_switch { positions.add((kind, symbol.heading, position)) }
      if kind is :turbine | :ground | :transformer {
        states.add((kind, symbol.heading, scene.state_of(from), scene.state_of(to)))
      }
    }
  })

  // A transformer can also be grounded on either side alone.
  expect positions.size == 3 * 3 * 2 and states.size == 3 * (3 + 3 + 5)
}

test "on a busy farm, each symbol and label shows its position and its state" (seed: u64) {
  each_scene(farms.busy_plan(seed).safe_farm().text, :cropped, scene => {
    expect_true_symbols(scene)
    expect_true_labels(scene)
  })
}

fn expect_true_drawing(scene: Scene) {
  expect_true_conductors(scene)
  expect_true_symbols(scene)
  expect_true_labels(scene)
}

test "the marks of permits hide no state, label or position" {
  text = each(scenes.permit_showroom, scenes.worked_on_showroom)
  each_scene(text, each(Framing.all), expect_true_drawing)
}

test "in a drill, the marks of permits hide no state, label or position" (seed: u64) {
  each_scene(drills.drill(seed, 8).text, :cropped, expect_true_drawing)
}

// The boxes that hold a drawing's ink and its text.
fn ink_boxes(drawn: Html) -> List<Rect> {
  picture = viewer.view("<svg viewBox='0 0 0 0' fill='none' font-size='13'>{drawn.xml()}</svg>")
  picture.marks.map(mark => mark.area) + picture.words.map(words => words.area)
}

// Something that's drawn, with the rectangle that the layout gives it and the sections that it's
// on.
data Piece { area: Rect, boxes: List<Rect>, sections: List<Size>, shape: Shape? = none }

// Draws each thing alone. A conductor is drawn in every state, and a switch in both positions.
fn pieces(parsed: Sheet, drawn: Diagram, board: Board) -> List<Piece> {
  strokes = drawn.strokes.map(stroke => Piece {
    area: stroke.shape.area(),
    boxes: State.all.flat_map(state => ink_boxes(conductors([stroke.shape], state))),
    sections: [stroke.section],
    shape: stroke.shape,
  })

  symbols = drawn.symbols.flat_map(symbol => {
    device = board.circuit.devices[symbol.equipment]
    name = parsed.equipment[symbol.equipment].name
    looks = [(State.live, Position.open), (:isolated, :open), (:grounded, :closed)]
    body = looks.flat_map(((state, position)) => {
      ink_boxes(equipment(symbol, Device { ..device, from: 0, to: 0, position }, [state]))
    })

    text = Position.all.flat_map(position => ink_boxes(label(symbol.label, name, Device {
      ..device,
      position,
    })))

    [
      Piece { area: symbol.body, boxes: body, sections: [device.from, device.to] },
      Piece { area: symbol.label, boxes: text, sections: [] },
    ]
  })

  captions = drawn.captions.map(caption => Piece {
    area: caption.area,
    boxes: ink_boxes(caption_text(caption)),
    sections: [],
  })

  strokes + symbols + captions
}

// A conductor may touch what's on its own section, and a hop the cable that it goes over.
fn may_touch(a: Piece, b: Piece) -> Bool {
  shape = a.shape else return false
  b.sections.has(a.sections[0])
    or shape is :hop(at) and b.shape is some(:cable(from, to)) and from.x == at.x == to.x
}

fn expect_ink_in_its_place(text: Str) {
  setup = Setup(text)
  drawn = setup.lay_out()
  board = setup.starting_board()
  all = pieces(setup.sheet, drawn, board)
  for at, a in all {
    expect not a.boxes.is_empty() and a.boxes.all(box => a.area.grown(diagram.bleed).contains(box))
    for b in all[..at] {
      if may_touch(a, b) or may_touch(b, a) or not a.area.grown(2 * diagram.bleed).touches(b.area) {
        continue
      }

      expect not a.boxes.any(box => b.boxes.any(other => box.touches(other)))
    }
  }

  // Drawing them together adds no ink of its own.
  known = Set.of(all.flat_map(piece => piece.boxes))
  expect ink_boxes(draw(setup.sheet, drawn, board, drawn.area())).all(box => known.has(box))
}

test "ink stays by its own rectangle, and touches nothing that it isn't wired to" {
  expect_ink_in_its_place(scenes.showroom)
  expect_ink_in_its_place("bar 風車\nstring {"風".repeat(40)} from 風車\nswitch {"W".repeat(90)}")
}

test "on a busy farm, ink stays by its own rectangle and off what it isn't wired to" (seed: u64) {
  expect_ink_in_its_place(farms.busy_plan(seed).safe_farm().text)
}

test "every label and caption stays in its place, in any alphabet" {
  name = each("Ⅷ", "Süd", "風車", "מפסק", "⑩⚡")
  text = scenes.showroom.replace("West", name).replace("Q", "Q{name}").replace(" B", " B{name}")
  expect_ink_in_its_place(text)
  each_scene(text, :cropped, expect_true_labels)
}

test "a bar's name stays off the bar, even in letters that a monospaced font lacks" {
  expect_ink_in_its_place("bar ⅧⅧ")
}
