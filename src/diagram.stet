// A farm's single-line diagram: where everything is, and nothing about its state.
import unicode
import ./circuit { Kind }
import ./geometry { Heading, Point, Rect, bounding }
import ./sheet { Equipment }

pub data Diagram {
  strokes: List<Stroke> = [],
  symbols: List<Symbol> = [],
  captions: List<Caption> = [],
}

// A piece of one section's conductor.
pub data Stroke { section: Size, shape: Shape }

pub type Shape =
  | bar(Point, Point)
  | cable(Point, Point)
  | junction(Point)
  | hop(Point)  // an arch in a horizontal cable, over one that it isn't joined to

pub const hop_radius = 9

// How far ink may spread past the area of a shape or a symbol, since lines have a thickness.
pub const bleed = 6

pub data Symbol { equipment: Size, center: Point, heading: Heading, body: Rect, label: Rect }
  where body.left <= center.x <= body.right and body.top <= center.y <= body.bottom,
    label.left <= label.right and label.top <= label.bottom

// The name of a bar or a string.
pub data Caption { text: Text, area: Rect }

// How far a symbol reaches from its center: each way along the cable, and to its two sides.
pub data Footprint { half: Int, out: Int, back: Int }

pub table footprint(kind: Kind) -> Footprint {
  :source      => Footprint { half: 16, out: 16, back: 16 }
  :turbine     => Footprint { half: 16, out: 50, back: 4 }
  :transformer => Footprint { half: 21, out: 13, back: 13 }
  :breaker     => Footprint { half: 9, out: 9, back: 9 }
  :switch      => Footprint { half: 13, out: 9, back: 16 }
  :ground      => Footprint { half: 13, out: 56, back: 4 }
}

// Text is set in a monospaced font, or else fitted to this width, so that its size is known without
// the font at hand.
pub const line_height = 16
pub fn text_width(text: Str) -> Int { 8 * unicode.display_width(text) }

// A switch's label has room for its position, whichever that is.
pub fn label_width(item: Equipment) -> Int {
  text_width(item.name) + if item.kind.is_switch { text_width(" closed") } else { 0 }
}

pub fn Symbol.new(equipment: Size, item: Equipment, center: Point, heading: Heading) -> Symbol {
  Footprint { half, out, back } = footprint(item.kind)
  body = Rect.between(center.moved(heading, -half, -back), center.moved(heading, half, out))
  width = label_width(item)
  label = if heading == :down {
    Rect.at(body.right + 7, center.y - line_height / 2, width, line_height)
  } else {
    Rect.at(center.x - width / 2, center.y - 20 - line_height, width, line_height)
  }

  Symbol { equipment, center, heading, body, label }
}

pub fn Symbol.at(self, along: Int, across: Int) -> Point { @center.moved(@heading, along, across) }

pub fn Symbol.area(self) -> Rect { @body.union(@label) }

// The middle of a turbine's rotor, which stands off to one side of its cable.
pub fn Symbol.hub(self) -> Point { @at(0, 34) }

pub fn Shape.area(self) -> Rect {
  match self {
    :bar(from, to) | :cable(from, to) => Rect.between(from, to)
    :junction(at) => Rect.between(at, at)
    :hop(at) => Rect.at(at.x - hop_radius, at.y - hop_radius, 2 * hop_radius, hop_radius)
  }
}

// The smallest rectangle that holds everything.
pub fn Diagram.area(self) -> Rect {
  areas = @strokes.map(stroke => stroke.shape.area())
    + @symbols.map(symbol => symbol.area())
    + @captions.map(caption => caption.area)
  bounding(areas) else panic("every diagram has a bar")
}
