// The styles and small widgets that the screens share.
import extra/term_ui as ui
import extra/tui { Color, Run, Style }

pub const wind = Color.cyan
pub const sun = Color.yellow
pub const diesel = Color.magenta
pub const warming = Color.blue
pub const battery = Color.green
pub const cut = Color.red
pub const wasted = Color.numbered(244)

pub const muted = Style { dim: true }
pub const strong = Style { bold: true }
pub const alarm = Style { color: :red, bold: true }

pub fn heading(title: Str) { ui.label(title, style: Style { bold: true, color: :cyan }) }

// Shows a name on the left, and its value on the right.
pub fn figure(name: Str, value: Str, style: Style = Style {}) {
  ui.row(padding: (1, 0), () => {
    ui.label(name, style: style, width: :fill)
    ui.label(value, style: style)
  })
}

// Shows a name, and a paragraph beside it.
pub fn entry(name: Str, text: Str) {
  ui.row(() => {
    ui.label(" {name}", style: strong, width: :fixed(16))
    ui.text(text, width: :fill)
  })
}

// Returns a row of a table, with each cell at the right of its column. Later columns may be left
// out.
pub fn row_text(cells: [Text], widths: [Int]) -> Text {
  List.filled_by(cells.size, at => cells[at].pad_start(widths[at])).join("")
}

// Shows each key with what it does, on one row.
pub fn key_line(keys: [(Str, Str)]) {
  var runs = List<Run>()
  for (key, action) in keys {
    runs.push(Run { text: key, style: strong })
    runs.push(Run { text: " {action}  ", style: muted })
  }

  ui.styled_text(runs, wraps: false)
}
