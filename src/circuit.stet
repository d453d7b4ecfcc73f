// The electrical rules: which sections are live, isolated or grounded, and which operations are
// refused. A section is a piece of conductor with no switch or transformer in it, known by a
// number.
import graph
import ./reach { Edge, has_path }

pub table Kind | is_switch: Bool | divides_cable: Bool {
  source       | false           | false
  turbine      | false           | false
  transformer  | false           | true
  breaker      | true            | true
  switch       | true            | true
  ground       | true            | false
}

pub type Position = open | closed

pub type State = live | isolated | grounded

// A device that divides the cable lies between two sections. Any other is attached to `from`, and
// `to` is the same. The position matters only for a switch.
pub data Device { kind: Kind, from: Size, to: Size, position: Position }

pub data Circuit { section_count: Size, devices: List<Device> }
  where devices.all(device => device.from < section_count and device.to < section_count)

spec fn is_closed_switch(device: Device) -> Bool {
  (device.kind == :breaker or device.kind == :switch) and device.position == :closed
}

pub spec fn is_closed_ground(device: Device) -> Bool {
  device.kind == :ground and device.position == :closed
}

spec fn conducts_supply(device: Device) -> Bool {
  is_closed_switch(device) or device.kind == :transformer
}

spec fn supply_edges(devices: [Device]) -> [Edge] {
  devices
    .filter(device => conducts_supply(device))
    .map(device => Edge { a: device.from, b: device.to })
}

spec fn switch_edges(devices: [Device]) -> [Edge] {
  devices
    .filter(device => is_closed_switch(device))
    .map(device => Edge { a: device.from, b: device.to })
}

spec fn source_sections(devices: [Device]) -> [Size] {
  devices.filter(device => device.kind == :source).map(device => device.from)
}

spec fn ground_sections(devices: [Device]) -> [Size] {
  devices.filter(device => is_closed_ground(device)).map(device => device.from)
}

// Whether a path of closed switches and transformers leads from a source to the section.
pub spec fn is_supplied(devices: [Device], section: Int) -> Bool {
  has_path(supply_edges(devices), source_sections(devices), section)
}

// Whether a path of closed switches alone leads from a closed ground switch to the section.
pub spec fn is_tied_to_ground(devices: [Device], section: Int) -> Bool {
  has_path(switch_edges(devices), ground_sections(devices), section)
}

// Whether a path of closed switches and transformers leads to the section from one of `starts`.
pub spec fn is_joined(devices: [Device], starts: [Size], section: Int) -> Bool {
  has_path(supply_edges(devices), starts, section)
}

pub spec fn has_short(devices: [Device]) -> Bool {
  any device in devices {
    is_closed_ground(device) and is_supplied(devices, device.from)
  }
}

pub spec fn are_true_states(circuit: Circuit, states: [State]) -> Bool {
  states.size == circuit.section_count and every section, state in states {
    if is_supplied(circuit.devices, section) {
      state == :live
    } else if is_tied_to_ground(circuit.devices, section) {
      state == :grounded
    } else {
      state == :isolated
    }
  }
}

pub spec fn with_position(devices: [Device], at: Size, position: Position) -> [Device] {
  if at >= devices.size { return devices }
  devices.with_item_at(at, Device { ..devices[at], position })
}

// A transformer passes on a voltage, but its windings aren't joined, so a ground on one side does
// nothing for the other.
fn Device.carries_ground(self) -> Bool {
  @kind.divides_cable and @kind.is_switch and @position == :closed
}

pub fn Device.carries_supply(self) -> Bool { @kind == :transformer or @carries_ground() }
fn Device.is_grounding(self) -> Bool { @kind == :ground and @position == :closed }
fn Device.edge(self) -> Edge { Edge { a: @from, b: @to } }

// Returns a flag for each section, which is set if a supply in one of `starts` would reach it.
pub fn Circuit.joined_to(self, starts: [Size]) -> List<Bool> {
  require starts.all(section => section < @section_count)
  claim result.size == @section_count
  claim every section in 0..@section_count {
    result[section] == is_joined(@devices, starts, section)
  }

  edges = @devices.filter(device => device.carries_supply()).map(device => device.edge())
  reach.reached(@section_count, edges, starts)
}

fn Circuit.states(self) -> List<State> {
  claim are_true_states(self, result)

  is_live = @joined_to(@devices.filter(device => device.kind == :source).map(device => device.from))
  is_grounded = reach.reached(
    @section_count,
    @devices.filter(device => device.carries_ground()).map(device => device.edge()),
    @devices.filter(device => device.is_grounding()).map(device => device.from),
  )

  List.filled_by(@section_count, section => {
    if is_live[section] { State.live } else if is_grounded[section] { :grounded } else { :isolated }
  })
}

// A connection from a supply to ground: the two devices, and the sections and the devices that lead
// from one to the other.
pub data Short { source: Size, ground: Size, sections: List<Size>, by_way_of: List<Size> }

// Traces the way to a live ground switch from the source that's nearest to it.
fn Circuit.trace_short(self, ground: Size) -> Short {
  carriers =
    List.filled_by(@devices.size, at => Size(at)).filter(at => @devices[at].carries_supply())
  edges = carriers.map(at => (Int(@devices[at].from), Int(@devices[at].to)))
  starts = @devices.filter(device => device.kind == :source).map(device => Int(device.from))
  network = graph.Network.undirected(@section_count, edges) else panic("the circuit is too large")
  paths = network.shortest_paths(starts, List.filled(edges.size, u32(1)))
  path = paths.path(@devices[ground].from) else panic("a live section has a path from a source")
  sections = path.nodes.map(node => Size(node))
  source = @devices.find_where(device => device.kind == :source and device.from == sections[0])
    else panic("the path begins at a source")
  Short { source, ground, sections, by_way_of: path.edges.map(edge => carriers[edge]) }
}

// A circuit that's safe as its switches stand, with the state of each section.
pub type Board { pub readonly circuit: Circuit, pub readonly states: List<State> }
  claim are_true_states(@circuit, @states)
  claim not has_short(@circuit.devices)

pub fn Board.new(take circuit: Circuit) -> Board fails Short {
  claim fails == has_short((old circuit).devices)
  claim if succeeds { result.circuit == old circuit }

  states = circuit.states()
  shorted =
    circuit.devices.find_where(device => device.is_grounding() and states[device.from] == :live)
  if shorted is some(ground) { fail circuit.trace_short(ground) }
  Board { circuit, states }
}

// Returns the board after one switch is moved, or fails if that would connect a supply to ground.
pub fn Board.after(self, switch: Size, position: Position) -> Board fails Short {
  require switch < @circuit.devices.size
  claim fails == has_short(with_position(@circuit.devices, switch, position))
  claim if succeeds {
    result.circuit.devices == with_position(@circuit.devices, switch, position)
  }

  claim if succeeds { result.circuit.section_count == @circuit.section_count }

  var devices = copy @circuit.devices
  devices[switch].position = position
  Board(Circuit { section_count: @circuit.section_count, devices })
}

// The harm to rule out is that someone touches a conductor that's shown dead and isn't.
pub proof fn nothing_shown_dead_touches_a_supply(board: Board, device: Device) {
  require board.circuit.devices.has(device)
  claim if device.kind == :source { board.states[device.from] == :live }
  claim if device.kind == :transformer or is_closed_switch(device) {
    (board.states[device.from] == :live) == (board.states[device.to] == :live)
  }

  claim if is_closed_ground(device) { board.states[device.from] == :grounded }

  devices = board.circuit.devices
  edge = Edge { a: device.from, b: device.to }
  reach.starts_have_paths(supply_edges(devices), source_sections(devices))
  reach.starts_have_paths(switch_edges(devices), ground_sections(devices))
  if device.kind == :transformer or is_closed_switch(device) {
    reach.ends_are_alike(supply_edges(devices), source_sections(devices), edge)
  }
}

// The other harm is that someone relies on a ground that isn't there.
pub proof fn nothing_is_grounded_without_a_ground(board: Board) {
  require board.states.has(:grounded)
  claim any device in board.circuit.devices { is_closed_ground(device) }
}

// Nobody is ever stopped from opening a switch, since that can only take paths away.
pub proof fn opening_is_safe(devices: [Device], switch: Size) {
  claim if has_short(with_position(devices, switch, :open)) { has_short(devices) }

  opened = with_position(devices, switch, :open)
  prove every device in opened {
    if is_supplied(opened, device.from) { is_supplied(devices, device.from) }
  } by {
    reach.paths_survive(
      supply_edges(opened),
      source_sections(opened),
      supply_edges(devices),
      source_sections(devices),
      device.from,
    )
  }
}

// All that's joined to dead sections has no source in it, and nothing closed leads out of it.
pub proof fn zone_is_sealed(board: Board, starts: [Size]) {
  spec devices = board.circuit.devices

  require every section in starts {
    section < board.states.size and board.states[section] != :live
  }

  claim every device in devices {
    if conducts_supply(device) {
      is_joined(devices, starts, device.from) == is_joined(devices, starts, device.to)
    }
  } by {
    if conducts_supply(device) {
      reach.ends_are_alike(supply_edges(devices), starts, device.edge())
    }
  }

  claim every device in devices {
    if device.kind == :source { not is_joined(devices, starts, device.from) }
  }

  // A path from `starts` begins on a dead section, and no step can take it to a live one.
  is_dead = board.states.map(state => state != :live)
  prove every edge in supply_edges(devices) { is_dead[edge.a] == is_dead[edge.b] } by {
    reach.ends_are_alike(supply_edges(devices), source_sections(devices), edge)
  }

  reach.starts_have_paths(supply_edges(devices), source_sections(devices))
  prove every device in devices {
    if is_joined(devices, starts, device.from) { is_dead[device.from] }
  }
}

// No supply reaches those sections for as long as that stays true of what was joined to them.
pub proof fn supply_stays_outside(board: Board, starts: [Size], later: [Device]) {
  spec (devices, count) = (board.circuit.devices, board.circuit.section_count)

  require every section in starts { section < count }
  require every device in later {
    device.from < count
      and device.to < count
      and (if conducts_supply(device) {
        is_joined(devices, starts, device.from) == is_joined(devices, starts, device.to)
      })
      and (if device.kind == :source { not is_joined(devices, starts, device.from) })
  }

  claim every section in starts { not is_supplied(later, section) }

  is_outside = range_list(0, count).map(section => not is_joined(devices, starts, section))
  reach.starts_have_paths(supply_edges(devices), starts)
  prove every section in starts { not is_supplied(later, section) } by {
    if is_supplied(later, section) {
      reach.paths_stay_inside(supply_edges(later), source_sections(later), is_outside, section)
    }
  }
}
