// Chooses the part of the diagram that a panel shows.
import ./circuit { Device }
import ./diagram { Diagram, Symbol, bleed }
import ./geometry { Rect, bounding }
import ./padlock
import ./permits
import ./rehearsal { Frame }

const page_margin = 32
const context = 56  // how much is shown beyond the change, on each side
const least_width = 520
const least_height = 360

// The sections and the equipment that a panel is about.
pub data Focus { sections: Set<Size> = Set(), equipment: List<Size> = [] }

pub fn focus(frame: Frame) -> Focus {
  claim if frame.event is some(event) and event.step.switch() is some(switch) {
    result.equipment.has(switch)
  }

  claim if frame.event is some(event) and event.outcome is :moved(changed) {
    every section in changed { result.sections.has(section) }
  }

  claim if frame.event is some(event) and event.outcome is :issued(permit) | :cancelled(permit) {
    every lock in permit.locks { result.equipment.has(lock.switch) }
  }

  claim if frame.refusal() is some(:locked(under) | :loses_ground(under)) {
    every permit in under {
      every section in permit.area.sections { result.sections.has(section) }
    }
  }

  event = frame.event else return Focus {}
  operated: List<Size> = if event.step.switch() is some(switch) { [switch] } else { [] }
  match event.outcome {
    :moved(changed) => Focus { sections: Set.of(changed), equipment: operated }
    :already_there => Focus { equipment: operated }
    :issued(permit) | :cancelled(permit) => Focus {
      sections: Set.of(permit.area.sections),
      equipment: operated + permit.locks.map(lock => lock.switch),
    }
    :refused(:locked(under) | :loses_ground(under)) => Focus {
      sections: Set.of(under.flat_map(permit => permit.area.sections)),
      equipment: operated,
    }
    :refused(:not_grounded(area)) => Focus { sections: Set.of(area.sections), equipment: operated }
    :refused(:short(short)) => Focus {
      sections: Set.of(short.sections),
      equipment: operated + [short.source, short.ground],
    }
  }
}

// Whether the window holds all the ink of something that the layout puts in `area`.
spec fn shows(window: Rect, area: Rect) -> Bool {
  window.left + bleed <= area.left
    and area.right + bleed <= window.right
    and window.top + bleed <= area.top
    and area.bottom + bleed <= window.bottom
}

spec fn shows_symbol(window: Rect, symbol: Symbol) -> Bool {
  shows(window, symbol.body) and shows(window, symbol.label)
}

// Whether it shows the cables of these sections, and all the equipment that's on them or ends them.
spec fn shows_sections(
  window: Rect,
  diagram: Diagram,
  devices: [Device],
  sections: [Size],
) -> Bool {
  (every stroke in diagram.strokes {
    if sections.has(stroke.section) { shows(window, stroke.shape.area()) }
  })
    and every symbol in diagram.symbols {
      if devices.get(symbol.equipment) is some(device)
          and (sections.has(device.from) or sections.has(device.to)) {
        shows_symbol(window, symbol)
      }
    }
}

spec fn shows_equipment(window: Rect, diagram: Diagram, equipment: Size) -> Bool {
  every symbol in diagram.symbols {
    if symbol.equipment == equipment { shows_symbol(window, symbol) }
  }
}

// A step's panel has to show its switch and the sections that changed. A refused step's has to show
// its switch and the whole way from the source to the ground. A permit's has to show its work area
// and its locks, and a stop under the permit rules the work areas of the permits that it names.
pub spec fn shows_step(window: Rect, diagram: Diagram, frame: Frame) -> Bool {
  event = frame.event else return true
  devices = frame.board.circuit.devices
  shows_switch = if event.step.action is :operate(switch, _) {
    shows_equipment(window, diagram, switch)
  } else {
    true
  }

  shows_switch and match event.outcome {
    :moved(changed) => shows_sections(window, diagram, devices, changed)
    :already_there => true
    :issued(permit) | :cancelled(permit) => shows_sections(
      window, diagram, devices, permit.area.sections,
    ) and every lock in permit.locks { shows_equipment(window, diagram, lock.switch) }
    :refused(:locked(under) | :loses_ground(under)) => every permit in under {
      shows_sections(window, diagram, devices, permit.area.sections)
    }
    :refused(:not_grounded(area)) => shows_sections(window, diagram, devices, area.sections)
    :refused(:short(short)) => shows_sections(window, diagram, devices, short.sections)
      and shows_equipment(window, diagram, short.source)
      and shows_equipment(window, diagram, short.ground)
  }
}

// A window that shows all that's in the step's focus shows the step.
proof fn focus_is_enough(window: Rect, diagram: Diagram, frame: Frame) {
  require every area in subject_areas(diagram, frame) { shows(window, area) }
  claim shows_step(window, diagram, frame)
}

// A locked switch that lost its padlock to the window's edge would look free to move.
spec fn shows_whole_locks(window: Rect, diagram: Diagram, frame: Frame) -> Bool {
  every symbol in diagram.symbols {
    if permits.is_locked(frame.permits, symbol.equipment) and window.touches(symbol.area()) {
      shows_symbol(window, symbol)
        and if frame.board.circuit.devices.get(symbol.equipment) is some(device) {
          shows(window, padlock.place(symbol, device).locked_area)
        }
    }
  }
}

pub fn whole_page(diagram: Diagram) -> Rect {
  claim every stroke in diagram.strokes { shows(result, stroke.shape.area()) }
  claim every symbol in diagram.symbols { shows_symbol(result, symbol) }
  claim every symbol in diagram.symbols {
    every device: Device { shows(result, padlock.place(symbol, device).locked_area) }
  }

  claim every caption in diagram.captions { shows(result, caption.area) }

  diagram.area().grown(page_margin)
}

// The starting panel shows the whole farm, and a step's shows it with some of its surroundings.
pub fn window(diagram: Diagram, frame: Frame) -> Rect {
  claim shows_step(result, diagram, frame) by { focus_is_enough(result, diagram, frame) }
  claim shows_whole_locks(result, diagram, frame)
  claim if frame.event is none { result == whole_page(diagram) }

  page = whole_page(diagram)
  subject = bounding(subject_areas(diagram, frame)) else return page
  (left, right) = widened(subject.left, subject.right, least_width, page.left, page.right)
  (top, bottom) = widened(subject.top, subject.bottom, least_height, page.top, page.bottom)
  with_whole_locks(diagram, frame, with_whole_labels(diagram, Rect { left, top, right, bottom }))
}

fn subject_areas(diagram: Diagram, frame: Frame) -> List<Rect> {
  Focus { sections, equipment } = focus(frame)
  strokes = diagram.strokes.filter(stroke => sections.has(stroke.section))
  symbols = diagram.symbols.filter(symbol => {
    device = frame.board.circuit.devices[symbol.equipment]
    equipment.has(symbol.equipment) or sections.has(device.from) or sections.has(device.to)
  })

  strokes.map(stroke => stroke.shape.area()) + symbols.map(symbol => symbol.area())
}

// Widens a range about its middle, and slides it back from the page's edge, where there's nothing
// to see.
fn widened(low: Int, high: Int, least: Int, page_low: Int, page_high: Int) -> (Int, Int) {
  claim if page_low + bleed <= low and high + bleed <= page_high {
    result.0 + bleed <= low and high + bleed <= result.1
  }

  size = max(high - low + 2 * context, least)
  start = max(min(low - (size - (high - low)) / 2, page_high - size), page_low)
  (start, min(start + size, page_high))
}

// Moves the window's sides out past any equipment or name that they'd cut through.
fn with_whole_labels(diagram: Diagram, window: Rect) -> Rect {
  claim result.contains(window)

  var wider = window
  for area in diagram.symbols.map(symbol => symbol.area())
      + diagram.captions.map(caption => caption.area) {
    if not window.touches(area) { continue }
    wider.left = min(wider.left, area.left - 8)
    wider.right = max(wider.right, area.right + 8)
  }

  wider
}

// Grows the window past each locked switch that it reaches, which may bring it to another.
fn with_whole_locks(diagram: Diagram, frame: Frame, window: Rect) -> Rect {
  claim result.contains(window) and shows_whole_locks(result, diagram, frame)

  locked = permits.locked_switches(frame.permits)
  areas = diagram.symbols
    .filter(symbol => locked.has(symbol.equipment))
    .map(symbol => padlock.place(symbol, frame.board.circuit.devices[symbol.equipment]).locked_area)
  var wider = window
  loop {
    cut = areas.first_where(area => wider.touches(area) and not wider.contains(area.grown(bleed)))
      else return wider
    wider = wider.union(cut.grown(8))
  }
}
