import math { pi }
import ./farms
import ./layout
import ./rehearsal
import ./scenes { Framing, Scene, color_of, each_scene, spots_along, state_along }
import ./sheet
import ./viewer { Color, Picture, Spot }
import ./wiring

test "no two states share a color, or look alike without color" (a: State, b: State) {
  if a == b { return }
  expect look(a).color != look(b).color
  expect (look(a).dashes, look(a).core is none) != (look(b).dashes, look(b).core is none)
}

// What's in the group of conductors for one state.
fn group(svg: Str, state: State) -> Str {
  (svg.cut_text("<g class=\"{state.name}\">").1 else "").cut_text("</g>").0
}

test "every cable is drawn once, in its section's state" (seed: u64) {
  parsed = sheet.parse(farms.busy_plan(seed).safe_farm().text)
  wired = wiring.wire(parsed)
  drawn = layout.lay_out(parsed, wired)
  _ = rehearsal.play(Board(wired.circuit), parsed.steps.first_items(4), frame => {
    svg = draw(parsed, drawn, frame.board, drawn.area()).into_text()
    for state in State.all {
      pieces = Set.of(group(svg, state).replace("'", "M").replace("\"", "M").split('M').list())
      for stroke in drawn.strokes {
        expect pieces.has(outline(stroke.shape)[1..])
          == (frame.board.states[stroke.section] == state)
      }
    }
  })
}

test "turbines and windings take their own side's state, and switches show their positions" {
  parsed = sheet.parse("""
    bar W
    string A from W
    ground G closed
    transformer T
    turbine A1
    breaker Q open
    """)

  wired = wiring.wire(parsed)
  drawn = layout.lay_out(parsed, wired)
  svg = draw(parsed, drawn, Board(wired.circuit), drawn.area()).into_text()
  windings = (svg.cut_text("class='transformer'").1 else "").cut_text("</g>").0
  rotor = (svg.cut_text("class='turbine'").1 else "").cut_text("</g>").0
  expect windings.contains(look(:grounded).color) and windings.contains(look(:isolated).color)
  expect rotor.contains(look(:isolated).color) and not rotor.contains(look(:grounded).color)
  expect svg.contains(">G<tspan fill='{faint_ink}'> closed<")
  expect svg.contains(">Q<tspan fill='{faint_ink}'> open<")
}

test "a highlight is broken at an open switch, and not at a closed one" (
  position: circuit.Position,
) {
  parsed = sheet.parse("bar W\nstring A from W\nbreaker Q {position.name}")
  wired = wiring.wire(parsed)
  focus = Focus { sections: Set.of([0, 1]) }
  svg = highlight(layout.lay_out(parsed, wired), Board(wired.circuit), focus, "#fc0").into_text()
  expect svg.contains("d='' stroke='#fff'") == (position == :closed)
}

// Reads each conductor along its length, except where a symbol or a hop may lie over it.
fn expect_true_conductors(scene: Scene) {
  in_line = scene.diagram.symbols.filter(
    symbol => scene.sheet.equipment[symbol.equipment].kind.divides_cable
  )
  hops = scene.diagram.strokes.filter(stroke => stroke.shape is :hop(_))
  covers = in_line.map(symbol => scene.on_page(symbol.body.grown(4)))
    + hops.map(hop => scene.on_page(hop.shape.area().grown(3)))

  inside = scene.view.frame.grown(-6)
  for stroke in scene.diagram.strokes {
    is_cut = not inside.contains(scene.on_page(stroke.shape.area()))
    state = scene.state_of(stroke.section)
    area = scene.on_page(stroke.shape.area().grown(6))
    picture = scene.picture.near(area)
    match stroke.shape {
      :bar(from, to) | :cable(from, to) => {
        nearby = covers.filter(cover => cover.touches(area))
        spots = spots_along(scene.spot(from), scene.spot(to))
          .filter(at => at.is_in(inside) and not nearby.any(cover => at.is_in(cover)))
        if is_cut and spots.size < 8 { continue }  // That's less than a dash and a gap.
        expect (stroke.shape, state_along(picture, spots)) == (stroke.shape, state)
      }
      _ if is_cut => {}
      :junction(at) => {
        expect picture.color_at(scene.spot(at).plus(-3.3, -3.3)) == color_of(state)
      }
      :hop(at) => expect_arch(picture, scene.spot(at), state)
    }
  }
}

fn is_blank(color: Color?) -> Bool { color is some(:white | :pale) }

// A hop goes over the other cable in its own state, and leaves clear paper where a joint would be.
fn expect_arch(picture: Picture, crossing: Spot, state: State) {
  arch = viewer.arc(crossing, 9.0, pi, pi).filter(at => (at.x - crossing.x).abs() > 4.0)
  expect state_along(picture, arch[1..arch.size - 1]) == state
  expect [-4.5, 4.5].all(x => is_blank(picture.color_at(crossing.plus(x, 0.0))))
}

test "each bar, cable, joint and hop is inked in its section's state" (framing: Framing) {
  var seen = Set<(Int, State)>()
  each_scene(scenes.showroom, framing, scene => {
    expect_true_conductors(scene)
    for stroke in scene.diagram.strokes {
      kind = match stroke.shape {
        :bar(_, _) => 0
        :cable(_, _) => 1
        :junction(_) => 2
        :hop(_) => 3
      }

      seen.add((kind, scene.state_of(stroke.section)))
    }
  })

  expect seen.size == 4 * 3
}

test "so is each one on a busy farm" (seed: u64) {
  each_scene(farms.busy_plan(seed).safe_farm().text, :cropped, expect_true_conductors)
}
