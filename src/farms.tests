// Generates farms for other modules' tests, as the text of a sheet.
import random
import ./circuit { Kind, Position }
import ./model

pub type Shape = supply | string | link | tie
pub type Fitting = Kind where it != :source
pub type Pick = Int where 0 <= it < 60
pub type BarCount = Int where 1 <= it <= 3

// `from` and `to` pick among the bars or the strings that there are.
pub data PlannedRun { shape: Shape, from: Pick, to: Pick, parts: List<(Fitting, Position)> }

pub data Plan { bar_count: BarCount, runs: List<PlannedRun>, steps: List<(Pick, Position)> }

// A plan with more in it than generated lists usually have.
pub fn busy_plan(seed: u64) -> Plan {
  var rng = random.new(seed)
  fittings: List<Fitting> = [:turbine, :turbine, :transformer, :breaker, :switch, :switch, :ground]
  var runs = List.filled_by(12, _ => PlannedRun {
    shape: Shape.all[rng.below(4)],
    from: rng.below(60),
    to: rng.below(60),
    parts: List.filled_by(rng.below(5), _ => (fittings[rng.below(7)], Position.all[rng.below(2)])),
  })

  // Chance seldom puts a closed ground switch on a dead cable, so two runs are given one.
  for edit run in runs[..2] {
    run.parts = [(:switch, :open), (:ground, :closed)] + run.parts
  }

  steps = List.filled_by(12, _ => (Pick(rng.below(60)), Position.all[rng.below(2)]))
  Plan { bar_count: 1 + rng.below(3), runs, steps }
}

// Equipment lies between two named points. Those of a turbine, a source or a ground are one place.
pub data Part { name: Text, kind: Kind, position: Position, before: Text, after: Text }

pub data Farm {
  text: Text = "",
  parts: List<Part> = [],
  splices: List<(Text, Text)> = [],  // points that are joined by nothing but cable
  steps: List<(Text, Position)> = [],
}

fn Farm.add_part(edit self, kind: Kind, position: Position, before: Str) -> Text {
  name = "E{@parts.size}" + "x".repeat(@parts.size % 4 * 3)
  @parts.push(Part { name, kind, position, before, after: "after {name}" })
  name
}

// The farm just as it's planned. Its starting positions may ground a supply.
pub fn Plan.farm(self) -> Farm { @built(Set()) }

// The same farm, except that a ground switch starts open if its cable is live.
pub fn Plan.safe_farm(self) -> Farm { @built(model.live_points(@farm())) }

// Every farm begins with a supply and three strings, so that short plans have something to link.
fn Plan.built(self, never_grounded: Set<Text>) -> Farm {
  var farm = Farm {}, string_ends = List<Text>()
  for bar in 0..@bar_count { farm.text.add("bar B{bar}\n") }
  var runs: List<PlannedRun> = [PlannedRun { shape: :supply, from: 0, to: 0, parts: [] }]
  for from in 0..3 {
    runs.push(PlannedRun { shape: :string, from, to: 0, parts: [(:breaker, :closed)] })
  }

  for run in runs + @runs {
    choices = if run.shape == :link { string_ends.size } else { @bar_count }
    from = run.from % choices
    to = run.to % choices
    if run.shape is :link | :tie and from == to { continue }

    var point = if run.shape == :link { string_ends[from] } else { "B{from}" }
    match run.shape {
      :supply => {
        name = farm.add_part(:source, :closed, "grid {farm.parts.size}")
        farm.text.add("source {name} to B{to}\n")
        point = "after {name}"
      }
      :string => farm.text.add("string S{string_ends.size} from B{from}\n")
      :link => farm.text.add("link S{from} to S{to}\n")
      :tie => farm.text.add("tie B{from} to B{to}\n")
    }

    for (kind, wanted) in run.parts {
      position = if kind == :ground and never_grounded.has(point) { Position.open } else { wanted }
      name = farm.add_part(kind, position, point)
      farm.text.add("  {kind.name} {name} {if kind.is_switch { position.name } else { "" }}\n")
      point = "after {name}"
    }

    match run.shape {
      :supply | :tie => farm.splices.push((point, "B{to}"))
      :string => string_ends.push(point)
      :link => farm.splices.push((point, string_ends[to]))
    }
  }

  switches = farm.parts.filter(part => part.kind.is_switch)
  for (pick, position) in @steps {
    name = switches[pick % switches.size].name
    farm.steps.push((name, position))
    farm.text.add("{if position == :open { "open" } else { "close" }} {name}\n")
  }

  farm
}

// Strings that are paired by open backup links. With 64, the thumbnail can't show their gaps.
pub fn wide_farm(strings: Int) -> Text {
  var text = "title Wide farm\nbar West\nsource Grid to West\n"
  for at in 1..=strings {
    text.add("string S{at} from West\nbreaker Q{at}\nturbine W{at}\n")
    if at % 2 == 0 { text.add("link S{at - 1} to S{at}\nswitch L{at / 2} open\n") }
  }

  text + "open Q1\n"
}

// Four strings, A to D, whose two links cross once. Each has the same equipment, with the string's
// name in place of `_`.
pub fn crossing_farm(equipment: Str) -> Text {
  strings = ["A", "B", "C", "D"].map(name => "string _ from W\n{equipment}\n".replace("_", name))
  "bar W\n{strings.join("")}link A to C\nlink B to D\n"
}

test "busy farms often start with a closed ground switch, both safely and not" {
  plans = List.filled_by(40, seed => busy_plan(u64(seed)))
  expect plans.count(plan => model.states(plan.farm()) is none) >= 10

  starts = plans.map(plan => model.states(plan.safe_farm()) else panic("a safe farm has no short"))
  expect starts.count(states => states.has((:grounded, :grounded))) >= 10
}
