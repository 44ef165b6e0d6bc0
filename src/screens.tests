// Draws a part of the screen with no terminal, and reads what was drawn.
import extra/term_ui as ui
import extra/tui { Color, Frame, Style }
import ./blackouts_page
import ./calendar { Step }
import ./choices { Choices }
import ./costs { Prices }
import ./graphs { Zoom }
import ./island { Record }
import ./live_page
import ./logbook { Logbook }
import ./outcome { Outcome }
import ./playback { Playback }
import ./report_page
import ./year { Year }
import ./years_page

// What a test can draw. A closure wouldn't do, since it couldn't use the session's `ui.View`.
pub type Part =
  | live_page(Playback, Choices)
  | present(Record)
  | graphs(year: Year, focus: Step, zoom: Zoom)
  | report_page(Logbook)
  | blackouts_page(Playback)
  | years_page(outcomes: List<Outcome>, prices: Prices, selected: Size)
  | latest_years(List<Outcome>)
  | paragraph(Text)

fn Part.show(edit self) {
  match edit self {
    :live_page(playback, choices) => live_page.show(edit playback, edit choices)
    :present(record) => live_page.show_present(record)
    :graphs(year, focus, zoom) => graphs.show(year, focus, zoom)
    :report_page(logbook) => report_page.show(logbook)
    :blackouts_page(playback) => blackouts_page.show(edit playback)
    :years_page(outcomes, prices, selected) => years_page.show(outcomes, prices, edit selected)
    :latest_years(outcomes) => years_page.show_latest(outcomes, Prices {})
    :paragraph(text) => ui.text(text)
  }
}

// Returns a part as it's drawn in this many columns and rows, once it has been given `keys`.
pub fn rendered(take part: Part, size: (Int, Int), keys: Str = "") -> Frame {
  var session = ui.Session.new(size)
  session.send_keys(keys)
  session.render((edit provider) => with ui.View = edit provider { part.show() })
}

// Returns a screen's rows, with one space between words.
pub fn rows_of(screen: Str) -> List<Text> {
  screen.lines().map(line => line.words().list().join(" "))
}

// Returns the color that's seen in each eighth of a cell, from the bottom of a column to its top.
// A cell of dots is taken to be all background.
pub fn seen_in(frame: Frame, column: Size) -> List<Color> {
  bars = " ▁▂▃▄▅▆▇█".char_list()
  frame.runs().reversed().flat_map(row => {
    cells = row.flat_map(run => run.text.char_list().map(glyph => (glyph, run.style)))
    (glyph, style) = cells.get(column) else (' ', Style {})
    height = bars.find(glyph) else 0
    List.filled_by(8, at => if at < height { style.color } else { style.background })
  })
}

pub fn row_of(screen: Str, beginning: Str) -> Text {
  screen.lines().first_where(line => line.starts_with(beginning))
    else panic("no row begins with {beginning}")
}
