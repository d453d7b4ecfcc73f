import random

fn between(kind: Kind, from: Size, to: Size, position: Position = :closed) -> Device {
  Device { kind, from, to, position }
}

fn attached(kind: Kind, section: Size, position: Position = :open) -> Device {
  Device { kind, from: section, to: section, position }
}

// A bar (0) feeds two strings (1 and 2), whose ends an open link joins.
fn ring() -> Board {
  Board(Circuit {
    section_count: 3,
    devices: [
      attached(:source, 0),
      between(:breaker, 0, 1),
      between(:breaker, 0, 2),
      between(:switch, 1, 2, :open),
      attached(:ground, 1),
      attached(:turbine, 1),
    ],
  })
}

test "a string is isolated by its breaker, and grounded only by its ground switch" {
  isolated = ring().after(1, :open)
  expect isolated.states == [:live, :isolated, :live]
  expect isolated.after(4, :closed).states == [:live, :grounded, :live]
}

test "a string stays live through a backup link" {
  expect ring().after(3, :closed).after(1, :open).states == [:live, :live, :live]
}

test "grounding a live section is refused, and so is energizing a grounded one" {
  expect ring().after(4, :closed) fails Short {
    source: 0,
    ground: 4,
    sections: [0, 1],
    by_way_of: [1],
  }

  grounded = ring().after(1, :open).after(4, :closed)
  expect grounded.after(3, :closed) fails Short {
    source: 0,
    ground: 4,
    sections: [0, 2, 1],
    by_way_of: [2, 3],
  }
}

test "a transformer carries supply, but not a ground" {
  board = Board(Circuit {
    section_count: 3,
    devices: [
      attached(:source, 0),
      between(:breaker, 0, 1, :open),
      between(:transformer, 1, 2),
      attached(:ground, 2, :closed),
    ],
  })

  expect board.states == [:live, :isolated, :grounded]
  expect board.after(1, :closed) fails Short { sections: [0, 1, 2], .. }
  expect board.after(3, :open).after(1, :closed).states == [:live, :live, :live]
}

type Section = Int where 0 <= it < 5

test "opening a switch is never refused" (parts: List<(Kind, Section, Section, Position)>) {
  devices = parts.map(((kind, from, to, position)) => {
    if kind.divides_cable {
      between(kind, from, to, position)
    } else {
      attached(kind, from, position)
    }
  })

  board = Board(Circuit { section_count: 5, devices }) catch short {
    expect devices[short.source].from == short.sections[0]
    expect short.sections.last() == devices[short.ground].from
    return
  }

  for at in 0..devices.size { _ = board.after(at, :open) }
}

fn conducts(device: Device) -> Bool {
  device.kind == :transformer or device.kind is :breaker | :switch and device.position == :closed
}

// The fewest devices between a source and each section, or 99 where there's no way.
fn distances(devices: [Device], count: Size) -> List<Int> {
  var fewest = List.filled(count, 99)
  for _ in 0..count {
    for device in devices {
      if device.kind == :source { fewest[device.from] = 0 }
      if not conducts(device) { continue }
      fewest[device.from] = min(fewest[device.from], fewest[device.to] + 1)
      fewest[device.to] = min(fewest[device.to], fewest[device.from] + 1)
    }
  }

  fewest
}

test "a short's route is a closed path through the fewest devices, to the first live ground" (
  seed: u64,
) {
  var rng = random.new(seed)
  kinds: List<Kind> = [
    :ground,
    :ground,
    :transformer,
    :breaker,
    :breaker,
    :switch,
    :switch,
    :switch,
  ]
  devices = List.filled_by(24, at => {
    (kind, from, position) = (kinds[rng.below(8)], rng.below(9), Position.all[rng.below(2)])
    if at % 12 == 5 { return attached(:source, from) }
    if kind == :ground {
      attached(kind, from, position)
    } else {
      between(kind, from, rng.below(9), position)
    }
  })

  _ = Board(Circuit { section_count: 9, devices }) catch short {
    fewest = distances(devices, 9)
    expect short.ground == devices.find_where(device => {
      device.kind == :ground and device.position == :closed and fewest[device.from] < 99
    })

    Short { source, ground, sections, by_way_of } = short
    expect devices[source].kind == :source and devices[source].from == sections[0]
    expect sections.last() == devices[ground].from and sections.size == by_way_of.size + 1
    expect by_way_of.size == fewest[devices[ground].from]
    for i, at in by_way_of {
      expect conducts(devices[at])
      expect Set.of([devices[at].from, devices[at].to]) == Set.of(sections[i..i + 2])
    }
  }
}
