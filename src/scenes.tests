// Renders a sheet's panels for other modules' tests, and reads them as a trainee would.
import ./circuit { State }
import ./crop
import ./diagram { Diagram }
import ./geometry { Point, Rect }
import ./panel
import ./rehearsal { Frame }
import ./setup { Setup }
import ./sheet { Sheet }
import ./viewer { Color, Picture, Spot, View }
import ./wording { Account }

// A panel as it looks, beside what it was made from. `view` is read from the SVG.
pub data Scene {
  sheet: read Sheet,
  diagram: read Diagram,
  frame: read Frame,
  account: Account,
  window: Rect,
  svg: Text,
  picture: Picture,
  view: View,
}

pub type Framing = cropped | whole

pub fn each_scene(text: Str, framing: Framing, check: fn(Scene)) {
  setup = Setup(text)
  drawn = setup.lay_out()
  _ = setup.play(frame => {
    account = wording.account(setup.sheet, setup.wiring, frame)
    window = if framing == :whole { crop.whole_page(drawn) } else { crop.window(drawn, frame) }
    svg = panel.render(setup.sheet, drawn, frame, account, window)
    picture = viewer.view(svg)
    view = picture.view else panic("a panel has a diagram")
    check(Scene { sheet: setup.sheet, diagram: drawn, frame, account, window, svg, picture, view })
  })
}

fn kit(suffix: Str) -> Text {
  "breaker Q{suffix}\nground G{suffix}\ntransformer T{suffix}\nturbine W{suffix}\nswitch S{suffix}"
}

// Every kind of equipment runs down, right and left here, and there's a hop. The whole farm is
// live, then isolated and then grounded. Then each switch is moved, and the last step is refused.
pub const showroom = """
  title Showroom
  bar West
  bar East
  source Grid to West
  breaker Q
  ground G
  tie West to East
  {kit("R")}
  tie West to East
  string A from West
  {kit("D")}
  string B from West
  string C from East
  string D from East
  link A to C
  link B to D
  link D to C
  {kit("L")}
  open Q: Tell control.
  close G
  {["R", "D", "L"].map(at => "open Q{at}\nopen S{at}\nclose G{at}").join("\n")}
  open QL
  close Q
  """

// Every kind of switch is locked here, whichever way its cable runs, and the bars and both cables
// at the hop are in a work area. The last step is refused.
pub const permit_showroom = showroom.trim_suffix("close Q") + """
  permit PR at GR
  permit PD at GD
  permit PL at GL
  permit PW at West: Replace the bar.
  cancel PD
  close Q
  """

// Here a breaker and a switch on each of those cables is worked on, and so locked while it's
// closed.
pub const worked_on_showroom = showroom.cut_text("open QR").0
  + ["R", "D", "L"].map(at => "permit P{at}1 at Q{at}\npermit P{at}2 at S{at}\n").join("")
  + "cancel PD1\nopen SD"

pub fn Scene.state_of(self, section: Size) -> State { @frame.board.states[section] }

// Where a point of the diagram is on the page.
pub fn Scene.spot(self, point: Point) -> Spot { viewer.spot(@view.on_page(point)) }

pub fn Scene.on_page(self, area: Rect) -> Rect {
  corner = @view.on_page(Point { x: area.left, y: area.top })
  Rect.at(corner.x, corner.y, area.width(), area.height())
}

// These colors, and the kinds of line below, are from the table in README.md.
pub table color_of(state: State) -> Color {
  :live     => :red
  :isolated => :blue
  :grounded => :green
}

// The state that a line through these spots shows, or none if it's unclear or isn't there.
pub fn state_along(picture: Picture, spots: [Spot]) -> State? {
  colors = spots.map(at => picture.color_at(at))
  if colors.is_empty() { return none }
  if colors.all(color => color == :red) { return :live }
  if colors.all(color => color is some(:yellow | :green)) {
    has_edge = spots.any(at => {
      picture.color_at(at) == :yellow and [2.0, 5.0].any(out => {
        [at.plus(out, 0.0), at.plus(0.0, out)].any(edge => picture.color_at(edge) == :green)
      })
    })

    return if has_edge { :grounded } else { none }
  }

  if colors.any(color => color is some(:red | :yellow | :green)) { return none }
  dashes = colors.count(color => color == :blue)
  if colors.size / 3 <= dashes < colors.size and dashes > 0 { :isolated } else { none }
}

// A spot in each pixel of a line, or in 40 places along a long one. The spacing is then odd, so
// that it can't keep step with the dashes.
pub fn spots_along(from: Spot, to: Spot) -> List<Spot> {
  length = ((to.x - from.x).abs() + (to.y - from.y).abs()).to_int_clamped(0, 1_000_000)
  spacing = length / 80 * 2 + 1
  List.filled_by(length / spacing, i => from.toward(to, (F64(i * spacing) + 0.5) / F64(length)))
}
