import ./circuit
import ./farms
import ./setup { Setup }

fn each_window(text: Str, check: fn(Diagram, Frame, Rect)) {
  setup = Setup(text)
  drawn = setup.lay_out()
  _ = setup.play(frame => check(drawn, frame, window(drawn, frame)))
}

test "a window holds every cable and turbine that looks different from the panel before" (
  seed: u64,
) {
  var before = List<circuit.State>()
  each_window(farms.busy_plan(seed).safe_farm().text, (drawn, frame, shown) => {
    states = frame.board.states
    expect whole_page(drawn).contains(shown)
    for stroke in drawn.strokes {
      if before.get(stroke.section) != states[stroke.section] {
        expect shown.contains(stroke.shape.area())
      }
    }

    for symbol in drawn.symbols {
      section = frame.board.circuit.devices[symbol.equipment].from
      if before.get(section) != states[section] { expect shown.contains(symbol.area()) }
    }

    before = states
  })
}

test "a small change in a large farm gets a small window" {
  var text = "bar W\nsource Grid to W\n"
  for string in 0..12 {
    text.add("string S{string} from W\n")
    for at in 0..10 { text.add("switch Q{string}-{at}\nturbine T{string}-{at}\n") }
  }

  each_window(text + "open Q6-9", (drawn, frame, shown) => {
    if frame.number == 0 {
      expect shown == whole_page(drawn) and shown.width() > 1700
    } else {
      expect shown.width() < 800 and shown.height() == 360
    }
  })
}

test "a refused step's window reaches from the source to the ground" {
  turbines = List.filled_by(20, at => "turbine A{at}\n").join("")
  text =
    "bar W\nsource Grid to W\nstring A from W\nbreaker Q open\n{turbines}ground G closed\nclose Q"
  each_window(text, (drawn, frame, shown) => {
    expect frame.is_stop() == (frame.number == 1)
    expect drawn.symbols.all(symbol => shown.contains(symbol.area()))
  })
}

test "a window shows what's on either side of a change, and the whole of a name that it reaches" {
  turbines = List.filled_by(12, at => "turbine A{at}\n").join("")
  text =
    "bar W\nstring A from W\nturbine Above\nswitch Q\n{turbines}switch End open\nturbine Below\n"
      + "source Grid to W\nstring B from W\nturbine {"B".repeat(90)}\nopen Q"
  each_window(text, (drawn, frame, shown) => {
    if frame.number == 0 { return }
    expect shown != whole_page(drawn)
    for symbol in drawn.symbols {
      is_source = frame.board.circuit.devices[symbol.equipment].kind == :source
      expect shown.contains(symbol.area()) != is_source
    }
  })
}
