// Shares out horizontal lanes among cables that each run from one column to another.

pub data Span { left: Int, right: Int }

// Two spans that only meet at one column may share a lane, since they're joined there anyway.
pub fn Span.overlaps(self, other: Span) -> Bool { @left < other.right and other.left < @right }

fn Span.encloses(self, other: Span) -> Bool { @left <= other.left and other.right <= @right }

// Returns a lane for each span, where 0 is the nearest. A span goes outside those that it encloses,
// so that the two don't cross.
pub fn assign(spans: [Span]) -> List<Size> {
  var lanes = List.filled(spans.size, Size(0))
  order = List.filled_by(spans.size, at => at).sorted_by(at => spans[at].right - spans[at].left)
  for done, at in order {
    var lane = 0, taken = Set<Int>()
    for earlier in order[..done] {
      if not spans[at].overlaps(spans[earlier]) { continue }
      taken.add(lanes[earlier])
      if spans[at].encloses(spans[earlier]) { lane = max(lane, lanes[earlier] + 1) }
    }

    while taken.has(lane) { lane += 1 }
    lanes[at] = lane
  }

  lanes
}

test "neighbors share a lane, and a longer span goes around a shorter one" {
  spans = [(0, 9), (1, 2), (2, 3), (2, 5), (9, 12)].map(((left, right)) => Span { left, right })
  expect assign(spans) == [2, 0, 0, 1, 0]
}

test "spans that overlap never share a lane" (ends: List<(u8, u8)>) {
  spans = ends.map(((a, b)) => Span { left: min(a, b), right: Int(max(a, b)) + 1 })
  lanes = assign(spans)
  for i, span in spans {
    for j in 0..i { expect lanes[i] != lanes[j] or not span.overlaps(spans[j]) }
  }
}
