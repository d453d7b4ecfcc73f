// A small SVG viewer, so that tests can ask what a trainee would see at a place on the page. It
// shares no code with the drawing. It panics at any element, attribute or path command that it
// doesn't know, since that could hide or move the ink. It draws rounded corners square. It shows
// the screen, and test/print.py looks at the paper.
import html
import math { pi }
import ./geometry { Point, Rect }

pub data Spot { x: F64, y: F64 }

pub fn spot(point: Point) -> Spot { Spot { x: F64(point.x), y: F64(point.y) } }
pub fn Spot.plus(self, x: F64, y: F64) -> Spot { Spot { x: @x + x, y: @y + y } }
fn Spot.distance(self, to: Spot) -> F64 { ((@x - to.x).powi(2) + (@y - to.y).powi(2)).sqrt() }

pub fn Spot.toward(self, to: Spot, share: F64) -> Spot {
  @plus((to.x - @x) * share, (to.y - @y) * share)
}

pub fn Spot.is_in(self, area: Rect) -> Bool {
  F64(area.left) <= @x <= F64(area.right) and F64(area.top) <= @y <= F64(area.bottom)
}

// The area that they share, or none if they at most touch.
pub fn overlap(one: Rect, other: Rect) -> Rect? {
  common = Rect {
    left: max(one.left, other.left),
    top: max(one.top, other.top),
    right: min(one.right, other.right),
    bottom: min(one.bottom, other.bottom),
  }

  if common.left < common.right and common.top < common.bottom { common } else { none }
}

// Colors go by the names that a person would use, so a test doesn't depend on the exact shades.
pub type Color = red | green | blue | yellow | dark | gray | pale | white

fn color_named(code: Str) -> Color? {
  if code == "none" { return none }
  if code == "#fff" { return :white }
  if code.size != 7 or not code.starts_with("#") {
    panic("the viewer doesn't know the color {code}")
  }

  [r, g, b] = [1, 3, 5].map(at => Int(code[at..at + 2].parse_digits(16) else panic("not hex")))
    else panic("a color has three parts")
  (least, most) = (min(r, min(g, b)), max(r, max(g, b)))
  if least > 128 { return :pale }
  if most - least < 64 {
    return if most < 80 { :dark } else { :gray }
  }

  if min(r, g) - b > 128 { return :yellow }
  if most == r { :red } else if most == g { :green } else { :blue }
}

// What an element inherits from those around it. `part` is the nearest id, and `class` the nearest
// class.
data Pen {
  part: Text = "",
  class: Text = "",
  fill: Color? = :dark,
  stroke: Color? = none,
  width: F64 = 1.0,
  dashes: (F64, F64)? = none,
  is_round: Bool = false,
  font_size: Int = 16,
  text_length: Int? = none,
  is_right_to_left: Bool = false,
  origin: Point = Point { x: 0, y: 0 },
  clip: Rect? = none,
}

// One unbroken line on the page, with what's inside it. `area` holds all of its ink.
pub type Mark { pen: Pen, pub spots: List<Spot>, pub area: Rect }

pub fn Mark.part(self) -> Str { @pen.part }
pub fn Mark.class(self) -> Str { @pen.class }
pub fn Mark.stroke(self) -> Color? { @pen.stroke }

// A line of text. Its area is worked out without a font. Its phrases follow each other from left to
// right, whatever their script, unless the SVG says otherwise.
pub data Words { part: Text, text: Text, color: Color?, area: Rect, is_right_to_left: Bool = false }

// An inner <svg>, which shows the `window` of its own coordinates in a `frame` on the page.
pub data View { frame: Rect, window: Rect }

pub fn View.on_page(self, point: Point) -> Point {
  Point { x: point.x - @window.left + @frame.left, y: point.y - @window.top + @frame.top }
}

// The marks are in the order that they're painted.
pub data Picture { page: Rect, marks: List<Mark>, words: List<Words>, view: View? }

// The top color at a spot, or none if nothing is painted there.
pub fn Picture.color_at(self, at: Spot) -> Color? {
  for _, mark in reverse @marks {
    if not at.is_in(mark.area) or mark.pen.clip is some(clip) and not at.is_in(clip) { continue }
    if mark.pen.stroke is some(color) and mark.is_stroked_at(at) { return color }
    if mark.pen.fill is some(color) and mark.surrounds(at) { return color }
  }

  none
}

// Just the marks that reach into an area, which are quicker to look through.
pub fn Picture.near(self, area: Rect) -> Picture {
  Picture {
    page: @page,
    marks: @marks.filter(mark => mark.area.touches(area)),
    words: [],
    view: @view,
  }
}

fn Mark.is_stroked_at(self, at: Spot) -> Bool {
  var before = 0.0
  for i in 1..@spots.size {
    (from, to) = (@spots[i - 1], @spots[i])
    length = from.distance(to)
    dot = (at.x - from.x) * (to.x - from.x) + (at.y - from.y) * (to.y - from.y)
    along = if length == 0.0 { 0.0 } else { dot / length }
    nearest = from.toward(to, (along / max(length, 0.001)).clamp(0.0, 1.0))
    is_past_end = length == 0.0 or i == 1 and along < 0.0 or i == @spots.size - 1 and along > length
    is_in_gap =
      @pen.dashes is some((on, off)) and (before + along.clamp(0.0, length)) % (on + off) >= on
    if at.distance(nearest) <= @pen.width / 2.0
        and (@pen.is_round or not is_past_end)
        and not is_in_gap {
      return true
    }

    before += length
  }

  false
}

fn Mark.surrounds(self, at: Spot) -> Bool {
  var winding = 0
  for i, from in @spots {
    to = @spots[(i + 1) % @spots.size]
    if (from.y <= at.y) == (to.y <= at.y) { continue }
    if from.toward(to, (at.y - from.y) / (to.y - from.y)).x > at.x {
      winding += if to.y > from.y { 1 } else { -1 }
    }
  }

  winding != 0
}

pub fn view(svg: Str) -> Picture {
  var picture = Picture { page: Rect.at(0, 0, 0, 0), marks: [], words: [], view: none }
  var pens: List<Pen> = [Pen {}], is_in_text = false, is_in_style = false
  for token in html.tokens(svg) {
    match token {
      :start(tag) => {
        var pen = pens[pens.size - 1].with_attributes(tag)
        picture.add(tag, edit pen, pens.size == 1)
        if tag.name == "text" { is_in_text = true }
        is_in_style = tag.name == "style"
        if not tag.is_self_closing { pens.push(pen) }
      }
      :end(name) => {
        _ = pens.pop()
        is_in_style = false
        if name == "text" { is_in_text = false }
      }
      :text(text) if is_in_style => if not is_only_for_paper(text) {
        panic("the viewer doesn't know the style {text}")
      }
      :text(text) => if is_in_text {
        edit words = picture.words[picture.words.size - 1]
        words.text.add(text)
        width = pens[pens.size - 1].width_of(words.text)
        if words.is_right_to_left {
          words.area.left = words.area.right - width
        } else {
          words.area.right = words.area.left + width
        }
      }
      :comment(_) => {}
    }
  }

  if pens.size != 1 { panic("an element isn't closed") }
  picture
}

// Whether it's one rule, inside a block that a screen ignores.
fn is_only_for_paper(style: Str) -> Bool {
  style.starts_with("@media print \{") and style.count("\{") == 2 and style.ends_with("} }")
}

// Only ASCII is sure to be in a monospaced font. Anything else may come from a much wider fallback,
// unless the SVG says how long the text is.
fn Pen.width_of(self, text: Str) -> Int {
  if @text_length is some(length) { return length }
  thousandths = text.char_list().sum(c => if Int(c) < 128 { 603 } else { 3000 })
  (thousandths * @font_size).ceil_div(1000)
}

fn Pen.with_attributes(self, tag: html.Tag) -> Pen {
  var pen = copy self
  for (name, value) in tag.attributes {
    match name {
      "id" => pen.part = value
      "class" => pen.class = value
      "fill" => pen.fill = color_named(value)
      "stroke" => pen.stroke = color_named(value)
      "stroke-width" => pen.width = F64(whole(value))
      "stroke-linecap" if value == "round" => pen.is_round = true
      "stroke-dasharray" => pen.dashes = if value == "none" { none } else { pair(value) }
      "font-size" => pen.font_size = whole(value)
      "direction" if value == "rtl" => pen.is_right_to_left = true
      "textlength" if tag.get("lengthadjust") == "spacingAndGlyphs" =>
        pen.text_length = whole(value)
      "transform" if value.starts_with("translate(") => {
        (x, y) = pair(value.trim_prefix("translate(").trim_suffix(")"))
        pen.origin = Point { x: pen.origin.x + floor(x), y: pen.origin.y + floor(y) }
      }
      "x" | "y" | "width" | "height" | "rx" | "cx" | "cy" | "r" | "d" | "viewbox" => {}
      "preserveaspectratio" => {}  // It has no effect, since nothing may be scaled.
      "xmlns" | "font-family" | "font-weight" | "stroke-linejoin" | "lengthadjust" => {}
      else => panic("the viewer doesn't know {name}={value}")
    }
  }

  pen
}

fn Picture.add(edit self, tag: html.Tag, edit pen: Pen, is_root: Bool) {
  (x, y) = (number(tag, "x"), number(tag, "y"))
  area = Rect.at(x, y, number(tag, "width"), number(tag, "height"))
  match tag.name {
    "svg" => {
      [left, top, width, height] =
        (tag.get("viewbox") else "").words().map(whole) else panic("an <svg> has a viewBox")
      window = Rect.at(left, top, width, height)
      if (width, height) != (area.width(), area.height()) { panic("the drawing is scaled") }
      if is_root { @page = area } else { @view = View { frame: area, window } }
      pen.origin = Point { x: pen.origin.x + x - left, y: pen.origin.y + y - top }
      pen.clip = area
    }
    "path" => for spots in subpaths(tag.get("d") else "") { @paint(pen, spots) }
    "rect" => {
      corners = [
        (area.left, area.top),
        (area.right, area.top),
        (area.right, area.bottom),
        (area.left, area.bottom),
      ]
      @paint(pen, List.filled_by(5, i => spot(Point { x: corners[i % 4].0, y: corners[i % 4].1 })))
    }
    "circle" => {
      center = spot(Point { x: number(tag, "cx"), y: number(tag, "cy") })
      @paint(pen, arc(center, F64(number(tag, "r")), 0.0, 2.0 * pi))
    }
    "text" => {
      size = pen.font_size
      line = Rect.at(pen.origin.x + x, pen.origin.y + y - size * 4 / 5, 0, size)
      @words.push(Words {
        part: pen.part,
        text: "",
        color: pen.fill,
        area: line,
        is_right_to_left: pen.is_right_to_left,
      })
    }
    "g" | "title" | "style" | "tspan" => {}
    else => panic("the viewer doesn't know <{tag.name}>")
  }
}

fn Picture.paint(edit self, pen: Pen, local: [Spot]) {
  spots = local.map(each => each.plus(F64(pen.origin.x), F64(pen.origin.y)))
  reach = if pen.stroke is none { 0.0 } else { pen.width / 2.0 }
  var low = spots[0], high = spots[0]
  for each in spots {
    low = Spot { x: min(low.x, each.x), y: min(low.y, each.y) }
    high = Spot { x: max(high.x, each.x), y: max(high.y, each.y) }
  }

  area = Rect {
    left: floor(low.x - reach),
    top: floor(low.y - reach),
    right: -floor(-high.x - reach),
    bottom: -floor(-high.y - reach),
  }

  @marks.push(Mark { pen, spots, area })
}

// Flattens path data into lines, one for each move.
fn subpaths(path: Str) -> List<List<Spot>> {
  var spaced = "", lines = List<List<Spot>>(), control = Spot { x: 0.0, y: 0.0 }
  for byte in path.bytes {
    spaced.add(if byte.is_letter() { ";{Char(byte)} " } else { "{Char(byte)}" })
  }

  for command in spaced.split(';') {
    if command.is_empty() { continue }
    values = command[1..].words().map(word => word.to_float() else panic("{word} isn't a number"))
    if (command[0], values) is ('M', [x, y]) {
      lines.push([Spot { x, y }])
      continue
    }

    edit line = lines[lines.size - 1]
    from = line[line.size - 1]
    match (command[0], values[..]) {
      ('L', [x, y]) => line.push(Spot { x, y })
      ('h', [x]) => line.push(from.plus(x, 0.0))
      ('z', []) => line.push(line[0])
      ('q', [control_x, control_y, x, y]) => {
        control = from.plus(control_x, control_y)
        line.append(curve(from, control, from.plus(x, y)))
      }
      ('t', [x, y]) => {
        control = control.toward(from, 2.0)
        line.append(curve(from, control, from.plus(x, y)))
      }

      // The only arc that's known is half a circle, between two spots on one level.
      ('a', [r, r_down, _, _, sweep, x, y])
          if r == r_down and 0.0 < 2.0 * r <= x.abs() and y == 0.0 => {
        start = if x > 0.0 { pi } else { 0.0 }
        turn = if sweep == 1.0 { pi } else { -pi }
        line.extend(arc(from.plus(x / 2.0, 0.0), x.abs() / 2.0, start, turn)[1..])
      }
      else => panic("the viewer doesn't know the path command {command}")
    }
  }

  lines
}

fn curve(from: Spot, control: Spot, to: Spot) -> List<Spot> {
  [0.25, 0.5, 0.75, 1.0].map(
    share => from.toward(control, share).toward(control.toward(to, share), share)
  )
}

// Angles go clockwise from three o'clock.
pub fn arc(center: Spot, radius: F64, start: F64, turn: F64) -> List<Spot> {
  List.filled_by(17, i => {
    angle = start + turn * F64(i) / 16.0
    center.plus(radius * angle.cos(), radius * angle.sin())
  })
}

fn floor(value: F64) -> Int {
  (value + 0.001).floor().to_int() else panic("not a coordinate")
}

fn whole(text: Str) -> Int { text.to_int() else panic("{text} isn't a whole number") }
fn number(tag: html.Tag, name: Str) -> Int { whole(tag.get(name) else "0") }

fn pair(text: Str) -> (F64, F64) {
  [a, b] = text.words().map(whole) else panic("{text} isn't two numbers")
  (F64(a), F64(b))
}

fn colors(picture: Picture, spots: [(F64, F64)]) -> List<Color?> {
  spots.map(((x, y)) => picture.color_at(Spot { x, y }))
}

test "later ink covers earlier, and dashes, caps and arcs are followed" {
  picture = view("""
    <svg width="99" height="99" viewBox="0 0 99 99" fill="none">
    <rect width="20" height="20" fill="#fff"/>
    <path d="M0 10L40 10" stroke="#0000ff" stroke-width="4" stroke-dasharray="5 3"/>
    <g stroke="#ff0000"><path d="M50 50h0" stroke-width="10" stroke-linecap="round"/></g>
    <path d="M70 50a9 9 0 0 1 18 0" stroke="#008000" stroke-width="2"/></svg>
    """)

  expect colors(picture, [(2.0, 11.0), (6.0, 10.0), (2.0, 13.0), (41.0, 10.0)])
    == [:blue, :white, :white, none]
  expect colors(picture, [(53.0, 53.0), (54.0, 54.0)]) == [:red, none]
  expect colors(picture, [(79.0, 41.0), (79.0, 50.0), (79.0, 59.0)]) == [:green, none, none]
}

test "an inner view moves and clips its ink, and text is joined up" {
  picture = view("""
    <svg width="99" height="99" viewBox="0 0 99 99" font-size="10">
    <svg id="in" x="10" y="10" width="20" height="20" viewBox="100 200 20 20">
    <circle cx="118" cy="205" r="4"/><text x="100" y="218">a&amp;<tspan> b</tspan></text></svg></svg>
    """)

  expect colors(picture, [(29.0, 15.0), (31.0, 15.0)]) == [:dark, none]
  expect picture.words
    == [Words { part: "in", text: "a& b", color: :dark, area: Rect.at(10, 20, 25, 10) }]
}
