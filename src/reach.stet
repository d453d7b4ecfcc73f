// Finds everything that a set of starting points is connected to. The graph library has such a
// search too, but it makes no claim about what it reaches, and the states of the sections rest on
// that.

// A connection between two nodes, which works in both directions.
pub data Edge { a: Size, b: Size }

pub spec data Walk { nodes: List<Int> }

pub spec fn are_joined(edges: [Edge], x: Int, y: Int) -> Bool {
  any edge in edges {
    (edge.a == x and edge.b == y) or (edge.a == y and edge.b == x)
  }
}

// Whether `nodes` begins at one of the starts, and follows edges from there to `goal`.
pub spec fn leads_to(edges: [Edge], starts: [Size], nodes: [Int], goal: Int) -> Bool {
  nodes.size > 0
    and (any start in starts { start == nodes[0] })
    and nodes[nodes.size - 1] == goal
    and every i in 1..nodes.size { are_joined(edges, nodes[i - 1], nodes[i]) }
}

pub spec fn has_path(edges: [Edge], starts: [Size], goal: Int) -> Bool {
  any walk: Walk { leads_to(edges, starts, walk.nodes, goal) }
}

// Returns a flag for each of the `count` nodes, which is set if a path leads there from a start.
pub fn reached(count: Size, edges: [Edge], starts: [Size]) -> List<Bool> {
  require edges.all(edge => edge.a < count and edge.b < count), starts.all(start => start < count)
  claim result.size == count
  claim every node in 0..count { result[node] == has_path(edges, starts, node) }

  neighbors = neighbor_lists(count, edges)
  var is_reached = List.filled(count, false)
  var waiting = copy starts
  proof starts_have_paths(edges, starts)
  while waiting.pop() is some(node) {
    invariant every next in waiting { next < count and has_path(edges, starts, next) }
    invariant every done in 0..count {
      if is_reached[done] { has_path(edges, starts, done) }
    }

    invariant every start in starts { is_reached[start] or waiting.has(start) }
    invariant every edge in edges {
      (if is_reached[edge.a] { is_reached[edge.b] or waiting.has(edge.b) })
        and (if is_reached[edge.b] { is_reached[edge.a] or waiting.has(edge.a) })
    }

    if is_reached[node] { continue }
    is_reached[node] = true
    prove every next in neighbors[node] { has_path(edges, starts, next) } by {
      path_extends(edges, starts, node, next)
    }

    waiting.extend(neighbors[node])
  }

  prove every node in 0..count {
    if has_path(edges, starts, node) { is_reached[node] }
  } by {
    paths_stay_inside(edges, starts, is_reached, node)
  }

  is_reached
}

fn neighbor_lists(count: Size, edges: [Edge]) -> List<List<Size>> {
  require edges.all(edge => edge.a < count and edge.b < count)
  claim result.size == count
  claim every node in 0..count {
    every next in result[node] { next < count and are_joined(edges, node, next) }
  }

  claim every edge in edges { result[edge.a].has(edge.b) and result[edge.b].has(edge.a) }

  var neighbors = List.filled(count, List<Size>())
  for edge in edges {
    neighbors[edge.a].push(edge.b)
    neighbors[edge.b].push(edge.a)
  }

  neighbors
}

pub proof fn starts_have_paths(edges: [Edge], starts: [Size]) {
  claim every start in starts { has_path(edges, starts, start) } by {
    walk_is_path(edges, starts, Walk { nodes: [start] }, start)
  }
}

proof fn walk_is_path(edges: [Edge], starts: [Size], walk: Walk, goal: Int) {
  require leads_to(edges, starts, walk.nodes, goal)
  claim has_path(edges, starts, goal)
}

proof fn path_extends(edges: [Edge], starts: [Size], node: Int, next: Int) {
  require has_path(edges, starts, node), are_joined(edges, node, next)
  claim has_path(edges, starts, next)

  prove every walk: Walk {
    if leads_to(edges, starts, walk.nodes, node) { has_path(edges, starts, next) }
  } by {
    walk_is_path(edges, starts, Walk { nodes: walk.nodes + [next] }, next)
  }
}

pub proof fn ends_are_alike(edges: [Edge], starts: [Size], edge: Edge) {
  require edges.has(edge)
  claim has_path(edges, starts, edge.a) == has_path(edges, starts, edge.b)

  if has_path(edges, starts, edge.a) { path_extends(edges, starts, edge.a, edge.b) }

  // An edge works in both directions, so the same argument runs the other way.
  if has_path(edges, starts, edge.b) { path_extends(edges, starts, edge.b, edge.a) }
}

// A path is still there when edges and starts are added.
pub proof fn paths_survive(
  edges: [Edge],
  starts: [Size],
  more_edges: [Edge],
  more_starts: [Size],
  goal: Int,
) {
  require every edge in edges { more_edges.has(edge) }
  require every start in starts { more_starts.has(start) }
  claim if has_path(edges, starts, goal) { has_path(more_edges, more_starts, goal) }
}

// Whether the marked nodes include the starts, and no edge leads out of them.
spec fn is_sealed(edges: [Edge], starts: [Size], is_marked: [Bool]) -> Bool {
  (every start in starts { start < is_marked.size and is_marked[start] }) and every edge in edges {
    edge.a < is_marked.size and edge.b < is_marked.size and is_marked[edge.a] == is_marked[edge.b]
  }
}

// A path begins on a marked node, and no step can take it off them.
pub proof fn paths_stay_inside(edges: [Edge], starts: [Size], is_marked: [Bool], goal: Int) {
  require is_sealed(edges, starts, is_marked), has_path(edges, starts, goal)
  claim 0 <= goal < is_marked.size and is_marked[goal]
}
