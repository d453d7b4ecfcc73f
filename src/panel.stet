// Composes one training panel: a header, a locator, the step in words, the diagram and a key.
import markup
import unicode
import unicode/wrapping
import ./circuit { State }
import ./crop
import ./diagram { Diagram, Shape, text_width }
import ./direction { Direction }
import ./drawing { Face, faint_ink, ink, lettering }
import ./geometry { Point, Rect }
import ./locator { Locator }
import ./markings
import ./permits
import ./rehearsal { Frame, Refusal }
import ./sheet { Sheet }
import ./wording { Account }

const margin = 24
const header_height = 72
const body_top = header_height + margin
const sidebar_width = 288
const row_height = 19
const key_height = 44
const rule_color = "#c9d0d8"

// On paper, a panel shrinks to fit one page. Its letters shrink with it, where a browser would
// otherwise set them again in a rounded size.
const print_style: Html = """
  <style>@media print \{ svg:root \{ max-width: 100vw; max-height: 100vh; text-rendering: geometricPrecision } }</style>
  """

// A panel that stops the sequence has to be unmistakable.
data Theme { header: Str, highlight: Str, headline_prefix: Str }

table theme(is_stop: Bool) -> Theme {
  false => Theme { header: ink, highlight: "#e6defa", headline_prefix: "" }
  true  => Theme { header: "#b01414", highlight: "#ffd08a", headline_prefix: "STOP. " }
}

fn highlight_meaning(refusal: Refusal?) -> Str {
  match refusal {
    none => "this step"
    some(:short(_)) => "sections between supply and ground"
    some(_) => "the work that this stop protects"
  }
}

// A panel's parts, drawn but not yet on a page.
data Parts {
  headline: Text,
  header_color: Str,
  header: Html,
  thumbnail: Html,
  words: Html,
  layers: List<Html>,
  legend: Html,
}

// `view` is the place on the page that shows the diagram's `window`.
data Page { width: Int, height: Int, view: Rect, window: Rect }

// Returns an SVG file. `window` is the part of the diagram to show, at its full size.
pub fn render(
  sheet: Sheet,
  diagram: Diagram,
  frame: Frame,
  account: Account,
  window: Rect,
) -> Text {
  proved require crop.shows_step(window, diagram, frame)

  colors = theme(frame.is_stop())
  headline = colors.headline_prefix + account.headline
  locator = Locator(crop.whole_page(diagram), Point { x: margin, y: body_top }, sidebar_width)
  (header, header_right) = header_text(sheet.title, headline)
  (words, words_bottom) = sidebar_text(account, locator.bottom() + margin)
  (legend, legend_right) = key(sheet, frame, colors)
  parts = Parts {
    headline,
    header_color: colors.header,
    header,
    thumbnail: locator.draw(diagram, frame.board, window),
    words,
    layers: diagram_layers(sheet, diagram, frame, window, colors),
    legend,
  }

  svg(parts, measure(window, max(header_right, legend_right), words_bottom))
}

// From the bottom up. The highlight and the hatching go under the drawing, so that they hide no
// state.
fn diagram_layers(
  sheet: Sheet,
  diagram: Diagram,
  frame: Frame,
  window: Rect,
  colors: Theme,
) -> List<Html> {
  locked = permits.locked_switches(frame.permits)
  [
    drawing.highlight(diagram, frame.board, crop.focus(frame), locked, colors.highlight),
    markings.work_areas(diagram, frame, window),
    drawing.draw(sheet, diagram, frame.board, window),
    markings.padlocks(diagram, frame, window),
  ]
}

// The page has room for the window beside the sidebar, and for text that reaches this far.
fn measure(window: Rect, text_right: Int, text_bottom: Int) -> Page {
  view = Rect.at(2 * margin + sidebar_width, body_top, window.width(), window.height())
  Page {
    width: max(view.right, text_right) + margin,
    height: max(view.bottom, text_bottom) + key_height,
    view,
    window,
  }
}

fn svg(parts: Parts, page: Page) -> Text {
  Page { width, height, view, window } = page
  file: Html = """
    <svg xmlns="http://www.w3.org/2000/svg" width="{width}" height="{height}" viewBox="0 0 {width} {height}" preserveAspectRatio="xMinYMin" fill="none" font-family="'DejaVu Sans Mono', Menlo, Consolas, monospace" font-size="13">
    <title>{parts.headline}</title>
    {print_style}
    <rect width="{width}" height="{height}" fill="#fff"/>
    <rect width="{width}" height="{header_height}" fill="{parts.header_color}"/>
    {parts.header}{parts.thumbnail}
    {parts.words}
    <svg id="diagram" x="{view.left}" y="{view.top}" width="{view.width()}" height="{view.height()}" viewBox="{window.left} {window.top} {window.width()} {window.height()}">
    {parts.layers}</svg>
    {drawing.rectangle(view, "none", rule_color)}
    <g transform="translate(0 {height - key_height / 2})">{parts.legend}</g>
    </svg>

    """
  file.xml()
}

// Where a line begins, in a room of this width at the panel's left margin.
fn line_start(direction: Direction, room: Int, y: Int) -> Point {
  Point { x: if direction == :left_to_right { margin } else { margin + room }, y }
}

// Returns the sheet's title and the step's headline, and where the longer of them ends.
fn header_text(title: Str, headline: Str) -> (Html, Int) {
  (direction, title_width) = (Direction.of(title), Face.plain.width(title))
  rows = [
    lettering(line_start(direction, title_width, 26), title, :plain, "#fff", direction: direction),
    lettering(Point { x: margin, y: 55 }, headline, :headline, "#fff"),
  ]

  (Html.join(rows), margin + max(title_width, Face.headline.width(headline)))
}

data Paragraph { text: Text, face: Face = :plain, direction: Direction = :left_to_right }

// A row reads just one way, so a right-to-left note can't share one with a restore's English.
fn note_paragraphs(account: Account) -> List<Paragraph> {
  var paragraphs = List<Paragraph>()
  if account.note is some(note) and Direction.of(note) == :right_to_left {
    if account.undoes is some(text) { paragraphs.push(Paragraph { text }) }
    paragraphs.push(Paragraph { text: note, direction: :right_to_left })
  } else if account.full_note() is some(text) {
    paragraphs.push(Paragraph { text })
  }

  paragraphs
}

// Returns the note, the findings and the permits in force, and where they end.
fn sidebar_text(account: Account, top: Int) -> (Html, Int) {
  var paragraphs =
    note_paragraphs(account) + account.findings.map(text => Paragraph { text, face: :bold })
  if account.in_force is some(text) { paragraphs.push(Paragraph { text }) }

  var rows = List<Html>(), y = top
  for Paragraph { text, face, direction } in paragraphs {
    for row in wrapped(text) {
      y += row_height
      start = line_start(direction, sidebar_width, y - 6)
      rows.push(lettering(start, row, face, ink, direction: direction))
    }

    y += row_height / 2
  }

  (Html.join(rows), y)
}

// Wraps at spaces, and inside any word that's wider than the sidebar.
fn wrapped(paragraph: Str) -> List<Text> {
  var rows = List<Text>()
  for long_row in wrapping.at_spaces(paragraph, F64(sidebar_width), word => F64(text_width(word))) {
    var row = "", width = 0
    for grapheme in unicode.graphemes(long_row) {
      if width + text_width(grapheme) > sidebar_width {
        rows.push(replace(edit row, ""))
        width = 0
      }

      row.add(grapheme)
      width += text_width(grapheme)
    }

    rows.push(row)
  }

  rows
}

// Returns the key, in a row along y = 0, and where it ends.
fn key(sheet: Sheet, frame: Frame, colors: Theme) -> (Html, Int) {
  sample: Shape = :cable(Point { x: 0, y: 0 }, Point { x: 37, y: 0 })
  var entries = State.all.map(state => (drawing.conductors([sample], state), state.name))
  if frame.event is not none {
    entries.push((drawing.band([sample], colors.highlight), highlight_meaning(frame.refusal())))
  }

  if not sheet.permits.is_empty() {
    hatched: Html = "{markings.hatching([sample], [])}{drawing.conductors([sample], :grounded)}"
    entries.push((hatched, "work area"))
    entries.push((markings.padlock_at(Point { x: 32, y: 0 }), "locked"))
  }

  var row = List<Html>(), x = margin
  for (swatch, meaning) in entries {
    row.push(
      "<g transform='translate({x} 0)'>{swatch}<text x='52' y='4' fill='{faint_ink}'>{meaning}</text></g>\n"
    )
    x += 52 + text_width(meaning) + margin
  }

  (Html.join(row), x - margin)
}
