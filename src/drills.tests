// Generates sheets with permits and restores, along with what the model says of each step. Steps
// picked by chance alone would stop before a permit was issued, so the model is asked about each
// one first.
import random
import ./circuit { Position }
import ./farms { Farm }
import ./model { Site, Verdict }

// A line of the sheet, and the site after it.
pub data Turn { line: Text, verdict: Verdict, site: Site }

pub data Drill { text: Text, turns: List<Turn> }

// How a drill may end. The first is no stop at all.
const endings: List<Text> = [
  "no stop", "is locked", "ground off", "isn't grounded", "would connect",
]

fn random_turn(edit rng: random.Rng, take site: Site, places: [Text], permit: Str) -> Turn {
  var after = site
  roll = rng.below(10)
  if roll < 4 {
    place = places[rng.below(places.size)]
    return Turn {
      line: "permit {permit} at {place}",
      verdict: after.issue(permit, place),
      site: after,
    }
  }

  if roll == 4 and after.works.size > rng.below(2) {
    name = copy after.works[rng.below(after.works.size)].name
    return Turn { line: "cancel {name}", verdict: after.cancel(name), site: after }
  }

  switches = after.farm.parts.filter(part => part.kind.is_switch)
  switch = switches[rng.below(switches.size)].name
  position = Position.all[rng.below(2)]
  Turn { line: order(switch, position), verdict: after.operate(switch, position), site: after }
}

fn order(switch: Str, position: Position) -> Text {
  "{if position == :open { "open" } else { "close" }} {switch}"
}

// A farm with no steps, and the places on it where a permit can be asked for.
fn training_farm(seed: u64) -> (Farm, List<Text>) {
  var plan = farms.busy_plan(seed)
  plan.steps.clear()

  // This string comes last, so no link makes it live. Its turbines can lose their ground.
  plan.runs.push(farms.PlannedRun {
    shape: :string,
    from: 0,
    to: 0,
    parts: [
      (:breaker, :open),
      (:ground, :closed),
      (:switch, :closed),
      (:turbine, :closed),
      (:ground, :open),
      (:switch, :closed),
      (:turbine, :closed),
    ],
  })

  farm = plan.safe_farm()
  places = List.filled_by(plan.bar_count, bar => "B{bar}")
    + farm.parts.filter(part => part.kind != :source).map(part => part.name)
  (farm, places)
}

// Up to `length` steps are carried out, and then the sheet may end with one that's refused.
pub fn drill(seed: u64, length: Size) -> Drill {
  (farm, places) = training_farm(seed)
  ending = endings[Int(seed % 5)]
  var turns = List<Turn>(), site = Site { farm }, rng = random.new(seed)
  for attempt in 0..40 * length {
    // The names count down, so that the order declared isn't the alphabet's.
    turn = random_turn(edit rng, site, places, "P{40 * length - attempt}")
    is_late = turns.size >= length or attempt >= 20 * length
    if turn.verdict.is_stop and is_late and turn.verdict.lines[0].contains(ending) {
      turns.push(turn)
      break
    }

    // Most steps far from any ground are passed over, since they'd have little to do with a permit.
    is_dull = turn.site.works == site.works
      and model.grounded_points(turn.site.farm) == model.grounded_points(site.farm)
      and rng.below(4) > 0
    if turn.verdict.is_stop or is_dull or turns.size >= length { continue }
    site = turn.site
    turns.push(turn)
  }

  Drill { text: farm.text + turns.map(turn => "{turn.line}\n").join(""), turns }
}

test "drills often overlap their permits, and end in each kind of stop" {
  drills = List.filled_by(60, seed => drill(u64(seed), 12))
  for words in endings[1..].map(ending => Text(ending)) + ["Still locked", "Unlocked"] {
    expect drills.count(each => each.turns.any(turn => turn.verdict.lines.join("").contains(words)))
      >= 4
  }
}

// `drill.text` has `restore` lines, and `by_hand` has their steps written out. `ends` has the
// number of each restore's last step. The turns may go on past a stop, to the end of that restore.
pub data Exercises { drill: Drill, by_hand: Text, ends: List<Size> }

// Up to three exercises. Each ends with a restore, and some leave their permits in force.
pub fn exercises(seed: u64) -> Exercises {
  (farm, places) = training_farm(seed)
  var turns = List<Turn>(), site = Site { farm }, rng = random.new(seed)
  var text = copy farm.text, ends = List<Size>()
  for exercise in 0..3 {
    first = turns.size + 1
    for attempt in 0..24 {
      turn = random_turn(edit rng, site, places, "P{exercise}-{attempt}")
      if turn.verdict.is_stop { continue }
      site = turn.site
      turns.push(turn)
    }

    if rng.below(2) == 0 {
      for name in site.works.map(work => work.name) {
        turns.push(Turn { line: "cancel {name}", verdict: site.cancel(name), site })
      }
    }

    for turn in turns[first - 1..] { text.add("{turn.line}\n") }
    history = List.filled(1, farm) + turns.map(turn => turn.site.farm)
    reversals = model.reversals(history, first)
    if reversals.is_empty() { break }
    text.add("restore: All clear.\n")
    for at, reversal in reversals {
      note = "Undoes step {reversal.number}.{if at == 0 { " All clear." } else { "" }}"
      line = "{order(reversal.switch, reversal.position)}: {note}"
      turns.push(Turn { line, verdict: site.operate(reversal.switch, reversal.position), site })
    }

    ends.push(turns.size)
    if turns.any(turn => turn.verdict.is_stop) { break }
  }

  by_hand = farm.text + turns.map(turn => "{turn.line}\n").join("")
  Exercises { drill: Drill { text, turns }, by_hand, ends }
}

test "exercises often restore three times, meet a lock, or leave a permit in force" {
  all = List.filled_by(60, seed => exercises(u64(seed)))
  expect all.count(each => each.ends.size == 3) >= 4
  expect all.count(each => each.drill.turns.any(turn => turn.verdict.is_stop)) >= 4
  expect all.count(each => {
    each.ends.size > 1 and each.drill.turns[each.ends[0] - 1].site.works.size > 0
  }) >= 4
}
