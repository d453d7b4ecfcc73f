// A locked switch's padlock: its size, where it goes, and the room that the two take up together.
// markings.stet inks it.
import ./circuit { Device }
import ./diagram { Symbol }
import ./geometry { Point, Rect }

// The rectangle that a padlock fills, with its shackle.
pub fn bounds(center: Point) -> Rect { Rect.at(center.x - 5, center.y - 7, 10, 14) }

// `locked_area` holds the switch, its label and the padlock, give or take the diagram's `bleed`.
pub data Placement { center: Point, locked_area: Rect }

// A ground switch is locked closed, so there's room beside its blade. An open breaker or switch has
// room at the end of its label, which is long enough for "closed". A closed one has none of its
// own, so its area grows to take a padlock on the side away from the label.
pub fn place(symbol: Symbol, device: Device) -> Placement {
  area = symbol.area()
  if device.kind == :ground {
    Placement { center: symbol.at(11, 26), locked_area: area }
  } else if device.position == :open {
    center = Point { x: symbol.label.right - 6, y: symbol.label.top + 8 }
    Placement { center, locked_area: area }
  } else {
    center = symbol.at(0, if symbol.heading == :down { -17 } else { 19 })
    Placement { center, locked_area: area.union(bounds(center)) }
  }
}
