import ./farms
import ./layout
import ./rehearsal
import ./sheet
import ./wiring

test "no two states share a color, or look alike without color" (a: State, b: State) {
  if a == b { return }
  expect look(a).color != look(b).color
  expect (look(a).dashes, look(a).core is none) != (look(b).dashes, look(b).core is none)
}

// What's in the group of conductors for one state.
fn group(svg: Str, state: State) -> Str {
  (svg.cut_text("<g class=\"{state.name}\">").1 else "").cut_text("</g>").0
}

test "every cable is drawn once, in its section's state" (seed: u64) {
  parsed = sheet.parse(farms.busy_plan(seed).safe_farm().text)
  wired = wiring.wire(parsed)
  drawn = layout.lay_out(parsed, wired)
  _ = rehearsal.play(Board(wired.circuit), parsed.steps.first_items(4), frame => {
    svg = draw(parsed, drawn, frame.board, drawn.area()).into_text()
    for state in State.all {
      pieces = Set.of(group(svg, state).replace("'", "M").replace("\"", "M").split('M').list())
      for stroke in drawn.strokes {
        expect pieces.has(outline(stroke.shape)[1..])
          == (frame.board.states[stroke.section] == state)
      }
    }
  })
}

test "turbines and windings take their own side's state, and switches show their positions" {
  parsed = sheet.parse("""
    bar W
    string A from W
    ground G closed
    transformer T
    turbine A1
    breaker Q open
    """)

  wired = wiring.wire(parsed)
  drawn = layout.lay_out(parsed, wired)
  svg = draw(parsed, drawn, Board(wired.circuit), drawn.area()).into_text()
  windings = (svg.cut_text("class='transformer'").1 else "").cut_text("</g>").0
  rotor = (svg.cut_text("class='turbine'").1 else "").cut_text("</g>").0
  expect windings.contains(look(:grounded).color) and windings.contains(look(:isolated).color)
  expect rotor.contains(look(:isolated).color) and not rotor.contains(look(:grounded).color)
  expect svg.contains(">G<tspan fill='{faint_ink}'> closed<")
  expect svg.contains(">Q<tspan fill='{faint_ink}'> open<")
}

test "a highlight is broken at an open switch, and not at a closed one" (
  position: circuit.Position,
) {
  parsed = sheet.parse("bar W\nstring A from W\nbreaker Q {position.name}")
  wired = wiring.wire(parsed)
  focus = Focus { sections: Set.of([0, 1]) }
  svg = highlight(layout.lay_out(parsed, wired), Board(wired.circuit), focus, "#fc0").into_text()
  expect svg.contains("d='' stroke='#fff'") == (position == :closed)
}
