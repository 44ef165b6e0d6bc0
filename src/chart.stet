// Draws columns of stacked bars to an eighth of a cell, with a dotted line over them.
import extra/tui { Color, Frame, Style }
import ./amounts { nearest }
import ./look

pub data Layer { value: Size, color: Color }

// The layers go from the bottom up. `mark` is the height of the dotted line.
pub data Column { layers: List<Layer> = [], mark: Size? = none }

// The scale takes this many cells on the left.
pub const scale_width = 6

const bars = [" ", "▁", "▂", "▃", "▄", "▅", "▆", "▇", "█"]
const dots = ["⣀", "⠤", "⠒", "⠉"]

// The scale goes up to `least_top`, or to a round number that's high enough for every column.
pub fn draw(edit frame: Frame, columns: [Column], least_top: Size) {
  require least_top > 0

  if frame.rows == 0 { return }

  highest = columns.map(column => max(column.layers.sum(layer => layer.value), column.mark else 0))
  top = round_top(max(highest.max() else 0, least_top))
  draw_scale(edit frame, top)
  for at, column in columns { draw_column(edit frame, scale_width + at, column, top) }
}

fn round_top(value: Size) -> Size {
  var magnitude = 1
  while value > 100 * magnitude { magnitude *= 10 }
  round = [1, 2, 4, 6, 8, 10, 15, 20, 30, 40, 50, 60, 80, 100].first_where(
    n => n * magnitude >= value
  ) else panic("the value is at most 100 times the magnitude")
  round * magnitude
}

fn draw_scale(edit frame: Frame, top: Size) {
  for row in 0..frame.rows { frame.put(scale_width - 1, row, "│", look.muted) }
  top_text = if top >= 10_000 { "{top / 1000}k" } else { "{top}" }
  frame.put(0, frame.rows - 1, "0┤".pad_start(scale_width), look.muted)
  frame.put(0, 0, "{top_text}┤".pad_start(scale_width), look.muted)
}

fn draw_column(edit frame: Frame, x: Int, column: Column, top: Size) {
  // The color of each eighth of a cell, from the bottom up.
  var eighths = List<Color>(), total = 0
  for layer in column.layers {
    total += layer.value
    eighths.grow_to(nearest(total * frame.rows * 8, top), layer.color)
  }

  eighths.grow_to(frame.rows * 8, :usual)
  for height in 0..frame.rows {
    (bar, style) = cell(eighths, height)
    frame.put(x, frame.rows - 1 - height, bar, style)
  }

  mark = column.mark else return
  quarter = nearest(mark * (frame.rows * 4 - 1), top)
  behind = colors_to_show(eighths, quarter / 4).first() else :usual

  // Dots in the cell that has the top of the bar would hide how high that is.
  if behind is not :usual and eighths_of(eighths, quarter / 4).has(:usual) { return }

  style = Style { color: if behind is :usual { :usual } else { :black }, background: behind }
  frame.put(x, frame.rows - 1 - quarter / 4, dots[quarter % 4], style)
}

fn eighths_of(column: [Color], height: Size) -> [Color] { column[height * 8..height * 8 + 8] }

// A cell has only two colors, and the blank above a bar takes one of them.
fn cell(column: [Color], height: Size) -> (Str, Style) {
  (eighths, colors) = (eighths_of(column, height), colors_to_show(column, height))
  filled = eighths.count(color => color is not :usual)
  if filled < 8 or colors.size == 1 {
    return (bars[filled], Style { color: colors.first() else :usual })
  }

  shown = eighths.filter(color => colors[..2].has(color))
  (lower, upper) = (shown[0], shown[shown.size - 1])
  last_of_lower = eighths.find_last_where(color => color == lower) else panic("it's in this cell")
  (bars[last_of_lower + 1], Style { color: lower, background: upper })
}

// Returns the colors in a cell, with the thickest layer's first. But a cut at the foot of a bar
// comes before them all, or it might not be seen anywhere.
fn colors_to_show(column: [Color], height: Size) -> List<Color> {
  eighths = eighths_of(column, height)
  var colors = eighths.filter(color => color is not :usual)
  colors.dedup()
  colors.sorted_by(
    color => (height > 0 or color != look.cut, -eighths.count(other => other == color))
  )
}
