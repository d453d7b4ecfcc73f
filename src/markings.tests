import ./drills
import ./geometry { Heading }
import ./scenes { Framing, Scene, each_scene }
import ./viewer { Mark }

fn in_diagram(scene: Scene, class: Str) -> List<Mark> {
  scene.picture.marks.filter(mark => mark.part() == "diagram" and mark.class() == class)
}

// All that's inked in the diagram, other than the step's highlight and one class of marks.
fn other_ink(scene: Scene, class: Str) -> List<Mark> {
  scene.picture.marks.filter(
    mark => mark.part() == "diagram" and mark.class() is not "" and mark.class() != class
  )
}

// Whether a padlock is seen around a point: a dark body with a keyhole, under a hollow shackle.
fn looks_like_padlock(scene: Scene, center: Point) -> Bool {
  [(-4.0, 5.0), (4.0, 1.0), (0.0, -6.0), (-3.0, -2.0), (3.0, -2.0)].all(((x, y)) => {
    scene.picture.color_at(viewer.spot(center).plus(x, y)) == :dark
  })
    and [(0.0, 3.0), (0.0, -3.0)].all(((x, y)) => {
      scene.picture.color_at(viewer.spot(center).plus(x, y)) is some(:white | :pale)
    })
}

// Returns the switch that each padlock is at. Each is whole, at just one, and touches nothing.
fn padlocked(scene: Scene) -> List<Symbol> {
  others = other_ink(scene, "padlock")
  in_diagram(scene, "padlock").chunks(5).map(marks => {
    area = geometry.bounding(marks.map(mark => mark.area)) else panic("a padlock has ink")
    expect scene.view.frame.contains(area)
    expect looks_like_padlock(scene, Point { x: area.left + 5, y: area.top + 7 })
    expect not scene.picture.words.any(
      words => words.part == "diagram" and words.area.touches(area)
    )
    expect others.all(mark => mark.area.overlap(area) is none)

    [symbol] = scene.diagram.symbols.filter(
      symbol => scene.on_page(symbol.area().grown(diagram.bleed)).contains(area)
    ) else panic("a padlock is at one symbol")
    symbol
  })
}

test "each locked switch that a panel reaches has a padlock, and no other has" (
  seed: u64,
  framing: Framing,
) {
  drill = drills.drill(seed, 8)
  each_scene(drill.text, framing, scene => {
    site = drill.turns.get(scene.frame.number - 1)?.site
    expect padlocked(scene) == scene.diagram.symbols.filter(symbol => {
      name = scene.sheet.equipment[symbol.equipment].name
      site is some(now) and now.holders(name).size > 0 and scene.window.touches(symbol.area())
    })
  })
}

test "a padlock fits each kind of switch, whichever way its cable runs and in any alphabet" {
  var seen = Set<(Kind, Heading)>()
  each_scene(scenes.permit_showroom.replace("Q", each("Q", "QⅧ", "Q風車")), :whole, scene => {
    for symbol in padlocked(scene) {
      seen.add((scene.sheet.equipment[symbol.equipment].kind, symbol.heading))
    }
  })

  expect seen.size == 3 * 3
}

// The middle of the sample that's just left of a name in the key.
fn sample_for(scene: Scene, name: Str) -> Point? {
  words = try scene.picture.words.first_where(words => words.part.is_empty() and words.text == name)
  Point { x: words.area.left - 20, y: words.area.top + 6 }
}

test "the key explains the padlock, on a sheet that has permits" {
  each_scene(scenes.permit_showroom, :cropped, scene => {
    expect sample_for(scene, "locked") is some(center) and looks_like_padlock(scene, center)
  })
}
