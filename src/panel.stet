// Composes one training panel: a heading, the step in words, the diagram and a key.
import markup
import unicode
import unicode/wrapping
import ./circuit { State }
import ./diagram { Diagram, text_width }
import ./drawing { faint_ink, ink }
import ./geometry { Point, Rect }
import ./rehearsal { Frame }
import ./sheet { Sheet }
import ./wording { Account }

const margin = 24
const header_height = 72
const sidebar_width = 288
const row_height = 19
const key_height = 44
const rule_color = "#c9d0d8"

// Returns an SVG file. `window` is the part of the diagram to show, at its full size.
pub fn render(
  sheet: Sheet,
  diagram: Diagram,
  frame: Frame,
  account: Account,
  window: Rect,
) -> Text {
  top = header_height + margin
  view = Rect.at(2 * margin + sidebar_width, top, window.width(), window.height())
  (words, words_bottom) = sidebar_text(account, top)
  header_width = max(text_width(sheet.title), text_width(account.heading) * 8 / 5)
  width = max(view.right, margin + header_width) + margin
  height = max(view.bottom, words_bottom) + key_height
  page: Html = """
    <svg xmlns="http://www.w3.org/2000/svg" width="{width}" height="{height}" viewBox="0 0 {width} {height}" fill="none" font-family="'DejaVu Sans Mono', Menlo, Consolas, monospace" font-size="13">
    <title>{account.heading}</title>
    <rect width="{width}" height="{height}" fill="#fff"/>
    <rect width="{width}" height="{header_height}" fill="{ink}"/>
    <text x="{margin}" y="26" fill="#fff">{sheet.title}</text>
    <text x="{margin}" y="55" fill="#fff" font-size="21" font-weight="bold">{account.heading}</text>
    {words}
    <svg id="diagram" x="{view.left}" y="{view.top}" width="{view.width()}" height="{view.height()}" viewBox="{window.left} {window.top} {window.width()} {window.height()}">
    {drawing.draw(sheet, diagram, frame.board, window)}</svg>
    {border(view)}
    {key(height - key_height / 2)}
    </svg>

    """
  page.xml()
}

fn border(area: Rect) -> Html {
  """
    <rect x="{area.left}" y="{area.top}" width="{area.width()}" height="{area.height()}" stroke="{rule_color}"/>
    """
}

// Returns the note and the findings, and where they end.
fn sidebar_text(account: Account, top: Int) -> (Html, Int) {
  var paragraphs = account.findings.map(finding => (finding, "bold"))
  if not account.note.is_empty() { paragraphs.insert(0, (account.note, "normal")) }

  var rows = List<Html>(), y = top
  for (paragraph, weight) in paragraphs {
    for row in wrapped(paragraph) {
      y += row_height
      rows.push("<text x='{margin}' y='{y - 6}' fill='{ink}' font-weight='{weight}'>{row}</text>\n")
    }

    y += row_height / 2
  }

  (Html.join(rows), y)
}

// Wraps at spaces, and inside any word that's wider than the sidebar.
fn wrapped(paragraph: Str) -> List<Text> {
  var rows = List<Text>()
  for long_row in wrapping.at_spaces(paragraph, F64(sidebar_width), word => F64(text_width(word))) {
    var row = ""
    for grapheme in unicode.graphemes(long_row) {
      if text_width(row) + text_width(grapheme) > sidebar_width { rows.push(replace(edit row, "")) }
      row.add(grapheme)
    }

    rows.push(row)
  }

  rows
}

fn key(y: Int) -> Html {
  var entries = List<Html>(), x = margin
  for state in State.all {
    entries.push(drawing.conductors([:cable(Point { x, y }, Point { x: x + 37, y })], state))
    entries.push("<text x='{x + 45}' y='{y + 4}' fill='{faint_ink}'>{state.name}</text>\n")
    x += 45 + text_width(state.name) + margin
  }

  Html.join(entries)
}
