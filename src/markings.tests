import ./circuit { Kind, Position }
import ./diagram { Symbol }
import ./drills
import ./farms
import ./geometry { Heading }
import ./scenes { Framing, Scene, each_scene }
import ./viewer { Mark }

fn in_diagram(scene: Scene, class: Str) -> List<Mark> {
  scene.picture.marks.filter(mark => mark.part() == "diagram" and mark.class() == class)
}

// All that's inked in the diagram, other than the step's highlight and one class of marks.
fn other_ink(scene: Scene, class: Str) -> List<Mark> {
  scene.picture.marks.filter(
    mark => mark.part() == "diagram" and mark.class() is not "" and mark.class() != class
  )
}

// Whether a padlock is seen around a point: a dark body with a keyhole, under a hollow shackle.
fn looks_like_padlock(scene: Scene, center: Point) -> Bool {
  [(-4.0, 5.0), (4.0, 1.0), (0.0, -6.0), (-3.0, -2.0), (3.0, -2.0)].all(((x, y)) => {
    scene.picture.color_at(viewer.spot(center).plus(x, y)) == :dark
  })
    and [(0.0, 3.0), (0.0, -3.0)].all(((x, y)) => {
      scene.picture.color_at(viewer.spot(center).plus(x, y)) is some(:white | :pale)
    })
}

// A padlock is within its symbol's area, or else right beside a closed breaker or switch.
fn is_at(scene: Scene, inked: Rect, symbol: Symbol) -> Bool {
  device = scene.frame.board.circuit.devices[symbol.equipment]
  scene.on_page(symbol.area().grown(diagram.bleed)).contains(inked)
    or device.kind is :breaker | :switch
      and device.position == :closed
      and scene.on_page(symbol.body.grown(4)).touches(inked)
}

// Returns the switch that each padlock is at. Each is whole, at just one, and touches nothing.
fn padlocked(scene: Scene) -> List<Symbol> {
  others = other_ink(scene, "padlock")
  in_diagram(scene, "padlock").chunks(5).map(marks => {
    area = geometry.bounding(marks.map(mark => mark.area)) else panic("a padlock has ink")
    expect scene.view.frame.contains(area)
    expect looks_like_padlock(scene, Point { x: area.left + 5, y: area.top + 7 })
    expect not scene.picture.words.any(
      words => words.part == "diagram" and words.area.touches(area)
    )
    expect others.all(mark => viewer.overlap(mark.area, area) is none)

    [symbol] = scene.diagram.symbols.filter(symbol => is_at(scene, area, symbol))
      else panic("a padlock is at one symbol")
    symbol
  })
}

test "a padlock's ink fills just the bounds that a crop leaves for it" {
  center = Point { x: 40, y: -25 }
  svg = "<svg viewBox='0 0 0 0' fill='none'>{padlock_at(center).xml()}</svg>"
  expect geometry.bounding(viewer.view(svg).marks.map(mark => mark.area)) == padlock.bounds(center)
}

test "each locked switch that a panel reaches has a padlock, and no other has" (
  seed: u64,
  framing: Framing,
) {
  drill = drills.drill(seed, 8)
  each_scene(drill.text, framing, scene => {
    site = drill.turns.get(scene.frame.number - 1)?.site
    expect padlocked(scene) == scene.diagram.symbols.filter(symbol => {
      name = scene.sheet.equipment[symbol.equipment].name
      site is some(now) and now.holders(name).size > 0 and scene.window.touches(symbol.area())
    })
  })
}

test "a padlock fits each kind of switch, whichever way its cable runs and in any alphabet" {
  var seen = Set<(Kind, Heading)>()
  each_scene(scenes.permit_showroom.replace("Q", each("Q", "QⅧ", "Q風車")), :whole, scene => {
    for symbol in padlocked(scene) {
      seen.add((scene.sheet.equipment[symbol.equipment].kind, symbol.heading))
    }
  })

  expect seen.size == 3 * 3
}

test "a padlock fits a closed breaker or switch too, and the step's box doesn't run through it" {
  var seen = Set<(Kind, Heading)>()
  text = scenes.worked_on_showroom.replace("Q", each("Q", "QⅧ", "Q風車"))
  each_scene(text, each(Framing.all), scene => {
    for symbol in padlocked(scene) {
      device = scene.frame.board.circuit.devices[symbol.equipment]
      if device.kind == :ground or device.position == :open { continue }
      seen.add((device.kind, symbol.heading))
      center = padlock.place(symbol, device).center
      room = scene.on_page(Rect.between(center, center).grown(8))
      boxes = in_diagram(scene, "").filter(mark => mark.stroke() == :dark)
      expect boxes.all(box => box.area.contains(room) or not box.area.touches(room))
    }
  })

  expect seen.size == 2 * 3
}

// The middle of the sample that's just left of a name in the key.
fn sample_for(scene: Scene, name: Str) -> Point? {
  words = try scene.picture.words.first_where(words => words.part.is_empty() and words.text == name)
  Point { x: words.area.left - 20, y: words.area.top + 6 }
}

test "the key explains both marks, on a sheet that has permits" {
  each_scene(scenes.permit_showroom, :cropped, scene => {
    expect sample_for(scene, "locked") is some(center) and looks_like_padlock(scene, center)
    middle = sample_for(scene, "work area") else panic("the key has no work area")
    sample = scene.picture.near(Rect.at(middle.x - 32, middle.y - 2, 36, 4)).marks
    expect sample.count(mark => mark.class() == "hatching" and mark.stroke() == :dark) == 4
  })
}

// Each bar and cable in a work area is hatched, in ink that shows beside it, and no other is.
fn expect_hatched(scene: Scene, work: [Size]) {
  hatching = in_diagram(scene, "hatching")
  for stroke in scene.diagram.strokes {
    area = scene.on_page(stroke.shape.area())
    across = hatching.filter(mark => mark.area.touches(area))
    if not work.has(stroke.section) {
      expect across.is_empty()
    } else if stroke.shape is :bar(_, _) | :cable(_, _)
        and scene.view.frame.contains(area.grown(12)) {
      expect across.any(
        mark => scene.picture.color_at(mark.spots[0].toward(mark.spots[1], 0.1)) == :dark
      )
    }
  }

  words = scene.picture.words.filter(words => words.part == "diagram")
  in_line = scene.diagram.symbols.filter(
    symbol => scene.sheet.equipment[symbol.equipment].kind.divides_cable
  )
  cables = scene.diagram.strokes.filter(stroke => work.has(stroke.section))
  for mark in hatching {
    expect cables.any(stroke => mark.area.touches(scene.on_page(stroke.shape.area())))
    expect not words.any(each => each.area.touches(mark.area))
    expect not in_line.any(symbol => scene.on_page(symbol.body).touches(mark.area))
  }
}

fn expect_work_areas_hatched(text: Str, framing: Framing) {
  each_scene(
    text,
    framing,
    scene => expect_hatched(scene, scene.frame.permits.flat_map(permit => permit.area.sections)),
  )
}

test "the work areas in force are hatched, clear of other sections, of switches and of words" (
  seed: u64,
  framing: Framing,
) {
  expect_work_areas_hatched(drills.drill(seed, 8).text, framing)
}

test "bars, crossings and the shortest cables are hatched in a work area, and only there" {
  expect_work_areas_hatched(scenes.permit_showroom, :whole)
  expect_work_areas_hatched(
    "bar W\nstring A from W\nground G closed\nbreaker Q1\nbreaker Q2\npermit P at Q2",
    :whole,
  )

  // One of these links hops over the other's string.
  crossing = farms.crossing_farm("breaker Q_ open\nground G_ closed")
  expect_work_areas_hatched(crossing + "permit P at {each("GA", "GB")}", :whole)
}
