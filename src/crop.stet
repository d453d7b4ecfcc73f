// Chooses the part of the diagram that a panel shows.
import ./diagram { Diagram, Symbol }
import ./geometry { Rect, bounding }
import ./rehearsal { Frame }

const page_margin = 32
const context = 56  // how much is shown beyond the change, on each side
const least_width = 520
const least_height = 360

// The sections and the equipment that a panel is about.
pub data Focus { sections: Set<Size> = Set(), equipment: List<Size> = [] }

pub fn focus(frame: Frame) -> Focus {
  claim if frame.event is some(event) { result.equipment.has(event.step.switch) }
  claim if frame.event is some(event) and event.outcome is :moved(changed) {
    every section in changed { result.sections.has(section) }
  }

  event = frame.event else return Focus {}
  switch = event.step.switch
  match event.outcome {
    :moved(changed) => Focus { sections: Set.of(changed), equipment: [switch] }
    :already_there => Focus { equipment: [switch] }
    :refused(short) => Focus {
      sections: Set.of(short.sections),
      equipment: [switch, short.source, short.ground],
    }
  }
}

pub fn whole_page(diagram: Diagram) -> Rect { diagram.area().grown(page_margin) }

// The starting panel shows the whole farm. A step's shows its switch and the sections that changed,
// with the equipment on them and some of their surroundings. A refused step's shows the whole way
// from the source to the ground.
pub fn window(diagram: Diagram, frame: Frame) -> Rect {
  claim if frame.event is some(event) {
    every symbol in diagram.symbols {
      if symbol.equipment == event.step.switch { result.contains(symbol.area()) }
    }
  }

  claim if frame.event is some(event) and event.outcome is :moved(changed) {
    every stroke in diagram.strokes {
      if changed.has(stroke.section) { result.contains(stroke.shape.area()) }
    }
  }

  page = whole_page(diagram)
  subject = bounding(subject_areas(diagram, frame)) else return page
  (left, right) = widened(subject.left, subject.right, least_width, page.left, page.right)
  (top, bottom) = widened(subject.top, subject.bottom, least_height, page.top, page.bottom)
  with_whole_labels(diagram, Rect { left, top, right, bottom })
}

fn subject_areas(diagram: Diagram, frame: Frame) -> List<Rect> {
  Focus { sections, equipment } = focus(frame)
  strokes = diagram.strokes.filter(stroke => sections.has(stroke.section))
  symbols = diagram.symbols.filter(symbol => {
    device = frame.board.circuit.devices[symbol.equipment]
    equipment.has(symbol.equipment) or sections.has(device.from) or sections.has(device.to)
  })

  strokes.map(stroke => stroke.shape.area()) + symbols.map(symbol => symbol.area())
}

// Widens a range about its middle, and slides it back from the page's edge, where there's nothing
// to see.
fn widened(low: Int, high: Int, least: Int, page_low: Int, page_high: Int) -> (Int, Int) {
  claim if page_low <= low <= high <= page_high { result.0 <= low and high <= result.1 }

  size = max(high - low + 2 * context, least)
  start = max(min(low - (size - (high - low)) / 2, page_high - size), page_low)
  (start, min(start + size, page_high))
}

// Moves the window's sides out past any equipment or name that they'd cut through.
fn with_whole_labels(diagram: Diagram, window: Rect) -> Rect {
  claim result.contains(window)

  var wider = window
  for area in diagram.symbols.map(symbol => symbol.area())
      + diagram.captions.map(caption => caption.area) {
    if not window.touches(area) { continue }
    wider.left = min(wider.left, area.left - 8)
    wider.right = max(wider.right, area.right + 8)
  }

  wider
}
