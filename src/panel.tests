import random
import ./drills
import ./farms
import ./scenes { Framing, Scene, each_scene, spots_along, state_along }
import ./viewer { Color, Spot, Words }
import ./wiring

test "a note is wrapped to the sidebar, even inside a long word, and loses nothing" {
  expect wrapped("Lock it and tag it, and then tell the control room.")
    == ["Lock it and tag it, and then tell", "the control room."]
  expect wrapped("風".repeat(20)) == ["風".repeat(18), "風風"]
}

fn on_showroom(check: fn(Scene)) {
  for framing in Framing.all { each_scene(scenes.showroom, framing, check) }
}

// It compares each panel's states with the last one's, and doesn't ask the frame what changed.
fn expect_each_change_in_view(text: Str) {
  var before = List<State>()
  each_scene(text, :cropped, scene => {
    expect scene.view.window == scene.window and scene.picture.page.contains(scene.view.frame)

    board = scene.frame.board
    operated = scene.frame.event?.step.switch()
    changed = Set.of(
      List
        .filled_by(board.states.size, at => Size(at))
        .filter(at => before.get(at) != board.states[at])
    )
    inside = scene.view.frame.grown(-diagram.bleed)
    for stroke in scene.diagram.strokes {
      if changed.has(stroke.section) { expect inside.contains(scene.on_page(stroke.shape.area())) }
    }

    for symbol in scene.diagram.symbols {
      device = board.circuit.devices[symbol.equipment]
      if operated == symbol.equipment or changed.has(device.from) or changed.has(device.to) {
        expect inside.contains(scene.on_page(symbol.body))
          and inside.contains(scene.on_page(symbol.label))
      }
    }

    before = board.states
  })
}

test "the panel's own view holds the switch that was operated, and all that changed" (seed: u64) {
  expect_each_change_in_view(farms.busy_plan(seed).safe_farm().text)
}

test "in the showroom, a panel's view holds the switch that was operated, and all that changed" {
  expect_each_change_in_view(scenes.showroom)
}

fn key_of(scene: Scene) -> List<Words> {
  scene.picture.words.filter(words => words.color == :gray and words.part.is_empty())
}

// The sample that's just left of a name in the key.
fn swatch(name: Words) -> List<Spot> {
  end = viewer.spot(Point { x: name.area.left - 16, y: (name.area.top + name.area.bottom) / 2 })
  spots_along(end.plus(-32.0, 0.0), end)
}

test "the key shows each state's own line beside its name" {
  on_showroom(scene => {
    key = key_of(scene)
    expect key[..3].map(name => (name.text, state_along(scene.picture, swatch(name))))
      == [("live", :live), ("isolated", :isolated), ("grounded", :grounded)]

    expect key.size == if scene.frame.number == 0 { 3 } else { 4 }
    if key.get(3) is some(name) {
      expect name.text
        == if scene.frame.is_stop() { "sections between supply and ground" } else { "this step" }
      expect swatch(name).all(at => scene.picture.color_at(at) == :pale)
    }
  })
}

// The header and the account are all there, in ink that stands out, with nothing else in their
// way.
fn expect_readable_words(scene: Scene) {
  Scene { picture, account, .. } = scene
  lines = picture.words.filter(words => words.part.is_empty())
  for at, words in lines {
    expect picture.page.contains(words.area) and not words.area.touches(scene.view.frame)
    expect not lines[..at].any(other => other.area.touches(words.area))
    expect not picture.near(words.area).marks.any(mark => mark.part() == "locator")
  }

  is_stop = scene.frame.is_stop()
  header = lines.filter(words => words.color == :white)
  expect header.map(words => words.text)
    == [scene.sheet.title, if is_stop { "STOP. {account.headline}" } else { account.headline }]
  for words in header {
    behind = picture.color_at(viewer.spot(Point { x: words.area.right, y: words.area.bottom }))
    expect behind == if is_stop { Color.red } else { :dark }
  }

  sidebar = lines.filter(words => words.color == :dark).map(words => words.text).join("")
  names = scene.frame.permits.map(permit => scene.sheet.permits[permit.number].name)
  in_force = if names.is_empty() { "" } else { "Permits in force: {names.join(", ")}." }
  notes = (account.undoes else "") + (account.note else "")
  expect sidebar.replace(" ", "") == (notes + account.findings.join("") + in_force).replace(" ", "")
}

test "every word is on the page and clear of the rest, and only a STOP panel is red" {
  on_showroom(expect_readable_words)
  each_scene("bar B\nsource S to B\nground G\nclose G", :cropped, expect_readable_words)

  long = "W".repeat(300)
  for text in [
    "title {long}\nbar B",
    "bar B\nstring A from B\nswitch {long}\nopen {long}: {"Lock it. ".repeat(200)}",
  ] {
    each_scene(text, :cropped, expect_readable_words)
  }
}

test "the words stay clear in any alphabet" {
  long = each("Ⅷ", "ü", "風", "מ", "⑩⚡").repeat(90)
  text = each("title {long}\nbar B", "bar B\nstring A from B\nswitch {long}\nopen {long}: {long}")
  each_scene(text, :cropped, expect_readable_words)
}

// Hebrew, Arabic, Persian, Syriac, Thaana, N'Ko and Adlam, and Arabic's presentation forms.
const right_to_left_words: List<Text> = ["הפעל", "افتح", "پیش", "ܦܬܚ", "ހުޅުވާ", "ߒߞߏ", "𞤀𞤣𞤤𞤢𞤥", "ﻻ"]
const left_to_right_words: List<Text> = ["QA", "Undoes step 9.", "Süd", "Откройте", "風車", "ℵ"]

// Arabic's digits and its question mark aren't letters, any more than ours are.
const other_words: List<Text> = ["1.", "(33)", "٣", "؟", "⚡", "-".repeat(40)]

// The text has to read in one direction on every row, and all else on the panel from left to right.
fn expect_direction(scene: Scene, text: Str, is_right_to_left: Bool) {
  expect_readable_words(scene)
  copies = if scene.frame.number == 0 { 1 } else { 2 }  // the title, and a step's note
  rows = scene.picture.words.filter(words => words.is_right_to_left)
  expect rows.map(row => row.text).join("").replace(" ", "")
    == if is_right_to_left { text.replace(" ", "").repeat(copies) } else { "" }

  // A note's rows all begin at the sidebar's right edge.
  for row in rows.filter(row => row.color == :dark) {
    expect margin <= row.area.left and row.area.right == margin + sidebar_width
  }
}

test "a title, or any step's note, reads in the direction of its first letter on every row" (
  seed: u64,
  is_right_to_left: Bool,
) {
  var rng = random.new(seed)
  openers = if is_right_to_left { right_to_left_words } else { left_to_right_words }
  any_word = right_to_left_words + left_to_right_words + other_words + ["QA, ".repeat(20) + "GA"]
  before = List.filled_by(rng.below(3), _ => other_words[rng.below(other_words.size)])
  after = List.filled_by(rng.below(20), _ => any_word[rng.below(any_word.size)])
  text = (before + [openers[rng.below(openers.size)]] + after).join(" ")
  steps = ["close G", "permit P at W", "cancel P", "restore"].map(step => "{step}: {text}\n")
  each_scene(
    "title {text}\nbar W\nstring A from W\nground G\n{steps.join("")}",
    :cropped,
    scene => { expect_direction(scene, text, is_right_to_left) },
  )
}

// A step's highlight is on the sections that it changed, and a STOP's on the way to ground. A box
// marks the switch, and at a STOP the source and the ground switch as well.
fn expect_true_highlight(scene: Scene) {
  var sections = List<Size>(), boxed = List<Size>()
  if scene.frame.event is some(event) {
    if event.step.action is :operate(switch, _) { boxed.push(switch) }
    match event.outcome {
      :moved(changed) => sections = changed
      :already_there => {}
      :issued(permit) | :cancelled(permit) => {
        sections = permit.area.sections
        boxed = permit.locks.map(lock => lock.switch)
      }
      :refused(:locked(under) | :loses_ground(under)) =>
        sections = under.flat_map(permit => permit.area.sections)
      :refused(:not_grounded(area)) => sections = area.sections
      :refused(:short(short)) => {
        sections = short.sections
        boxed.extend([short.source, short.ground])
      }
    }
  }

  marks = scene.picture.marks.filter(mark => mark.part() == "diagram")
  bands = Set.of(marks.filter(mark => mark.stroke() == :pale).map(mark => mark.area))
  for stroke in scene.diagram.strokes {
    expect bands.has(scene.on_page(stroke.shape.area().grown(10))) == sections.has(stroke.section)
  }

  for symbol in scene.diagram.symbols {
    label = scene.on_page(symbol.label)
    if not scene.view.frame.contains(label) { continue }
    middle =
      viewer.spot(Point { x: (label.left + label.right) / 2, y: (label.top + label.bottom) / 2 })
    expect scene.picture.color_at(middle)
      == if boxed.has(symbol.equipment) { Color.pale } else { :white }
  }
}

test "the highlight marks what the step did, and nothing else" {
  on_showroom(expect_true_highlight)
}

test "on a busy farm, every word is readable and the highlight marks what the step did" (
  seed: u64,
) {
  each_scene(farms.busy_plan(seed).safe_farm().text, :cropped, scene => {
    expect_readable_words(scene)
    expect_true_highlight(scene)
  })
}

test "the way to ground is highlighted through a closed switch, and broken at the open one" {
  kind = each("switch", "breaker")
  text =
    "bar W\nsource Grid to W\nstring A from W\n{kind} Q1\n{kind} Q2 open\nground G closed\nclose Q2"
  each_scene(text, :cropped, scene => {
    if not scene.frame.is_stop() { return }
    bands = scene.picture.marks.filter(mark => mark.stroke() is some(:pale | :white))
    picture = viewer.Picture { page: scene.picture.page, marks: bands, words: [], view: none }
    [_, closed, open, _] = scene.diagram.symbols else panic("there are four symbols")
    for along in -8..=8 {
      expect picture.color_at(scene.spot(closed.at(along, -7))) == :pale
      expect picture.color_at(scene.spot(open.at(along, -7))) == :white
    }
  })
}

test "with permits, the words name those in force, and they and the highlights are right" (
  seed: u64,
) {
  each_scene(drills.drill(seed, 8).text, :cropped, scene => {
    expect_readable_words(scene)
    expect_true_highlight(scene)
  })
}

test "a stop under the permit rules is red, and its key doesn't speak of a supply" {
  text =
    scenes.permit_showroom.trim_suffix("close Q") + each("close Q", "open GL", "permit PX at Q")
  each_scene(text, :cropped, scene => {
    expect_readable_words(scene)
    expect scene.frame.is_stop() == (scene.frame.number == scene.sheet.steps.size)
    if not scene.frame.is_stop() { return }
    expect key_of(scene)[3..].map(name => name.text)
      == ["the work that this stop protects", "work area", "locked"]
  })
}

// It goes by the sheet's line and the model, and doesn't ask the frame what to show.
fn expect_permits_in_view(scene: Scene, turn: drills.Turn) {
  said = turn.line + " " + turn.verdict.lines.join(" ")
  named = said.replace(",", "").replace(".", "").words().list()
  inside = scene.view.frame.grown(-diagram.bleed)
  for symbol in scene.diagram.symbols {
    if named.has(scene.sheet.equipment[symbol.equipment].name) {
      expect inside.contains(scene.on_page(symbol.area()))
    }
  }

  for number, area in wiring.wire(scene.sheet).work_areas {
    if not named.has(scene.sheet.permits[number].name) { continue }
    for stroke in scene.diagram.strokes {
      if area.sections.has(stroke.section) {
        expect inside.contains(scene.on_page(stroke.shape.area().grown(6)))
      }
    }
  }
}

test "a panel's view holds each switch and each permit's work area that its step names" (
  seed: u64,
) {
  drill = drills.drill(seed, 8)
  each_scene(drill.text, :cropped, scene => {
    if drill.turns.get(scene.frame.number - 1) is some(turn) { expect_permits_in_view(scene, turn) }
  })

  expect_each_change_in_view(drill.text)
}
