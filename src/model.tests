// A slow model, written from the spec's words. It knows points on the cables, and not sections.
import ./circuit { Position, State }
import ./farms { Farm }

fn spread(farm: Farm, take points: Set<Text>, crosses_transformers: Bool) -> Set<Text> {
  var joints = copy farm.splices
  for part in farm.parts {
    conducts = match part.kind {
      :breaker | :switch => part.position == :closed
      :transformer => crosses_transformers
      :source | :turbine | :ground => true
    }

    if conducts { joints.push((part.before, part.after)) }
  }

  loop {
    known = points.size
    for (a, b) in joints {
      if points.has(a) or points.has(b) { points.extend([a, b]) }
    }

    if points.size == known { return points }
  }
}

pub fn live_points(farm: Farm) -> Set<Text> {
  sources = farm.parts.filter(part => part.kind == :source).map(part => part.after)
  spread(farm, Set.of(sources), true)
}

pub fn grounded_points(farm: Farm) -> Set<Text> {
  grounds = farm.parts
    .filter(part => part.kind == :ground and part.position == :closed)
    .map(part => part.after)
  spread(farm, Set.of(grounds), false)
}

// The states on the two sides of each part, or none if a supply is connected to ground.
pub fn states(farm: Farm) -> List<(State, State)>? {
  (live, grounded) = (live_points(farm), grounded_points(farm))
  if live.has_any(grounded) { return none }
  farm.parts.map(
    part => (state_at(part.before, live, grounded), state_at(part.after, live, grounded))
  )
}

fn state_at(point: Str, live: Set<Text>, grounded: Set<Text>) -> State {
  if live.has(point) { :live } else if grounded.has(point) { :grounded } else { :isolated }
}

// A permit in force, with the points of its work area and the names of its locks.
pub data Work { name: Text, points: List<Text>, locks: List<Text> }

pub data Site { farm: Farm, works: List<Work> = [] }

// What's said of a step under the permit rules, apart from the names of sections. Of a stop for a
// supply, it's just the opening words.
pub data Verdict { is_stop: Bool = false, lines: List<Text> = [] }

fn stop(reason: Str) -> Verdict { Verdict { is_stop: true, lines: ["STOP: {reason}"] } }

fn listing(lists: [(Text, List<Text>)]) -> Verdict {
  filled = lists.filter(((_, names)) => names.size > 0)
  Verdict { lines: filled.map(((label, names)) => "{label}: {names.join(", ")}.") }
}

// `place` is the name of a part or a bar.
pub fn Site.issue(edit self, name: Str, place: Str) -> Verdict {
  part = @farm.parts.first_where(part => part.name == place)
  points: List<Text> = if part is some(found) { [found.before, found.after] } else { [place] }
  if not grounded_points(@farm).has_all(Set.of(points)) {
    return stop("the work area isn't grounded.")
  }

  zone = spread(@farm, Set.of(points), true)
  var open = List<Text>(), closed = List<Text>()
  for each in @farm.parts {
    sides = [each.before, each.after].count(point => zone.has(point))
    if each.kind is :breaker | :switch and each.name == place {
      if each.position == :open { open.push(place) } else { closed.push(place) }
    } else if each.kind is :breaker | :switch and each.position == :open and sides == 1 {
      open.push(each.name)
    }

    if each.kind == :ground and each.position == :closed and sides > 0 { closed.push(each.name) }
  }

  @works.push(Work { name, points, locks: open + closed })
  listing([("Locked open", open), ("Locked closed", closed)])
}

pub fn Site.holders(self, switch: Str) -> List<Text> {
  @works.filter(work => work.locks.has(switch)).map(work => work.name)
}

pub fn Site.cancel(edit self, name: Str) -> Verdict {
  own = @farm.parts.map(part => part.name).filter(switch => @holders(switch).has(name))
  @works.retain(work => work.name != name)
  listing([
    ("Unlocked", own.filter(switch => @holders(switch).size == 0)),
    ("Still locked", own.filter(switch => @holders(switch).size > 0)),
  ])
}

pub fn Site.operate(edit self, switch: Str, position: Position) -> Verdict {
  at = @farm.parts.find_where(part => part.name == switch) else panic("a step names a part")
  if @farm.parts[at].position == position { return Verdict {} }
  if @holders(switch).size > 0 {
    return stop("{switch} is locked under {@holders(switch).join(", ")}.")
  }

  var next = copy @farm
  next.parts[at].position = position
  (live, grounded) = (live_points(next), grounded_points(next))
  losers = @works
    .filter(work => work.points.any(point => live.has(point) or not grounded.has(point)))
    .map(work => work.name)
  if losers.size > 0 {
    return stop("this would take the ground off the work under {losers.join(", ")}.")
  }

  if live.has_any(grounded) { return stop("this would connect") }
  @farm = next
  Verdict {}
}

// A step's number, and the switch and position that reverse it.
pub data Reversal { number: Size, switch: Text, position: Position }

// `history` has the farm at the start and after each step. A restore goes back to step `first`.
pub fn reversals(history: [Farm], first: Size) -> List<Reversal> {
  var found = List<Reversal>()
  for number in first..history.size {
    for part in history[number - 1].parts {
      if history[number].parts.has(part) { continue }
      found.insert(0, Reversal { number, switch: part.name, position: part.position })
    }
  }

  found
}
