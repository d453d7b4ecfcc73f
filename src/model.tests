// A slow model, written from the spec's words. It knows points on the cables, and not sections.
import ./circuit { State }
import ./farms { Farm }

fn spread(farm: Farm, take points: Set<Text>, crosses_transformers: Bool) -> Set<Text> {
  var joints = copy farm.splices
  for part in farm.parts {
    conducts = match part.kind {
      :breaker | :switch => part.position == :closed
      :transformer => crosses_transformers
      :source | :turbine | :ground => true
    }

    if conducts { joints.push((part.before, part.after)) }
  }

  loop {
    known = points.size
    for (a, b) in joints {
      if points.has(a) or points.has(b) { points.extend([a, b]) }
    }

    if points.size == known { return points }
  }
}

pub fn live_points(farm: Farm) -> Set<Text> {
  sources = farm.parts.filter(part => part.kind == :source).map(part => part.after)
  spread(farm, Set.of(sources), true)
}

// The states on the two sides of each part, or none if a supply is connected to ground.
pub fn states(farm: Farm) -> List<(State, State)>? {
  grounds = farm.parts
    .filter(part => part.kind == :ground and part.position == :closed)
    .map(part => part.after)
  live = live_points(farm)
  grounded = spread(farm, Set.of(grounds), false)
  if live.has_any(grounded) { return none }
  farm.parts.map(
    part => (state_at(part.before, live, grounded), state_at(part.after, live, grounded))
  )
}

fn state_at(point: Str, live: Set<Text>, grounded: Set<Text>) -> State {
  if live.has(point) { :live } else if grounded.has(point) { :grounded } else { :isolated }
}
