// Points and rectangles, in pixels. As in SVG, y grows downward.

pub data Point { x: Int, y: Int }

pub data Rect { left: Int, top: Int, right: Int, bottom: Int }

// The way that a cable runs, from its start.
pub type Heading = down | right | left

// The point that's `along` the cable from this one, and `across` from it. Across is to the right
// of a vertical cable, and below a horizontal one.
pub fn Point.moved(self, heading: Heading, along: Int, across: Int = 0) -> Point {
  match heading {
    :down => Point { x: @x + across, y: @y + along }
    :right => Point { x: @x + along, y: @y + across }
    :left => Point { x: @x - along, y: @y + across }
  }
}

pub fn Rect.between(a: Point, b: Point) -> Rect {
  Rect { left: min(a.x, b.x), top: min(a.y, b.y), right: max(a.x, b.x), bottom: max(a.y, b.y) }
}

pub fn Rect.at(left: Int, top: Int, width: Int, height: Int) -> Rect {
  Rect { left, top, right: left + width, bottom: top + height }
}

pub fn Rect.width(self) -> Int { @right - @left }
pub fn Rect.height(self) -> Int { @bottom - @top }

pub fn Rect.grown(self, margin: Int) -> Rect {
  Rect {
    left: @left - margin,
    top: @top - margin,
    right: @right + margin,
    bottom: @bottom + margin,
  }
}

pub fn Rect.union(self, other: Rect) -> Rect {
  Rect {
    left: min(@left, other.left),
    top: min(@top, other.top),
    right: max(@right, other.right),
    bottom: max(@bottom, other.bottom),
  }
}

pub type Side = left | right | top | bottom

// One side, as a rectangle with no thickness.
pub fn Rect.side(self, side: Side) -> Rect {
  match side {
    :left => Rect { ..self, right: @left }
    :right => Rect { ..self, left: @right }
    :top => Rect { ..self, bottom: @top }
    :bottom => Rect { ..self, top: @bottom }
  }
}

pub fn Rect.sides(self) -> List<Rect> { Side.all.map(side => @side(side)) }

pub fn Rect.contains(self, inner: Rect) -> Bool {
  @left <= inner.left and @top <= inner.top and inner.right <= @right and inner.bottom <= @bottom
}

pub fn Rect.touches(self, other: Rect) -> Bool {
  @left <= other.right and other.left <= @right and @top <= other.bottom and other.top <= @bottom
}

// The smallest rectangle that holds them all, or none if there aren't any.
pub fn bounding(areas: [Rect]) -> Rect? {
  claim (result is none) == areas.is_empty()
  claim if result is some(bounds) {
    every area in areas { bounds.contains(area) }
  }

  var bounds = try areas.first()
  for area in areas { bounds = bounds.union(area) }
  bounds
}
