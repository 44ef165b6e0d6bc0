// A picture of the island, with the equipment that students have chosen.
import extra/tui { Color, Frame, Style }
import ./equipment { Count, Equipment }
import ./look

pub const height = 12
const width = 52

const grass = Color.numbered(22)
const sand = Color.numbered(180)
const sea = Color.numbered(24)

// `pitch` is the distance from one to the next, and `room` is how many fit in the picture.
data Sprite { rows: List<Text>, color: Color, pitch: Size, room: Size }

const turbine = Sprite { rows: [`\ /`, " ● ", " ┃ ", " ┃ "], color: look.wind, pitch: 4, room: 9 }

const solar_field = Sprite { rows: ["▞▞"], color: look.sun, pitch: 3, room: 7 }
const battery = Sprite { rows: ["▮"], color: :numbered(120), pitch: 2, room: 7 }

const buildings = [
  ` /\  /\  /\    /‾‾‾‾\    ┌──────┐     ║  `,
  ` ▌▐  ▌▐  ▌▐    │ ▯▯ │    │ *  * │   ┌─╨─┐`,
  `   Homes       Dairy     Freezer    Diesel`,
]

pub fn draw(edit frame: Frame, equipment: Equipment) {
  for row, line in [`\ | /`, `- O -`, `/ | \`] {
    frame.put(46, row, line, Style { color: look.sun })
  }

  draw_land(edit frame)
  draw_several(edit frame, 5, 0, turbine, equipment.turbines, :usual)
  draw_several(edit frame, 4, 5, solar_field, equipment.solar_fields, grass)
  draw_several(edit frame, 31, 5, battery, equipment.batteries, grass)
  for row, line in buildings {
    frame.put(5, 7 + row, line, Style { color: :numbered(255), background: grass })
  }
}

fn draw_land(edit frame: Frame) {
  frame.put(2, 4, "▂▄▆{"█".repeat(width - 10)}▆▄▂", Style { color: grass })
  for row in 5..10 {
    frame.put(2, row, " ".repeat(width - 4), Style { background: grass })
  }

  frame.put(0, 10, "▃▆{"█".repeat(width - 4)}▆▃", Style { color: sand })
  frame.put(0, 11, "~ ≈ ".repeat(width / 4), Style { color: :cyan, background: sea })
}

// Those that there's no room for are given as a number.
fn draw_several(
  edit frame: Frame,
  left: Int,
  top: Int,
  sprite: Sprite,
  count: Count,
  background: Color,
) {
  style = Style { color: sprite.color, background }
  for at in 0..min(count, sprite.room) {
    for row, line in sprite.rows { frame.put(left + at * sprite.pitch, top + row, line, style) }
  }

  if count > sprite.room {
    bottom = top + sprite.rows.size - 1
    frame.put(left + sprite.room * sprite.pitch, bottom, "+{count - sprite.room}", style)
  }
}

test "the picture has one of each thing that was built, or a number for the rest" {
  var frame = Frame.new((width, height))
  draw(edit frame, Equipment { turbines: 3, solar_fields: 0, batteries: 99 })
  picture = frame.text()
  expect picture.count("●") == 3 and picture.count("▞") == 0
  expect picture.count("▮") == 7 and picture.contains("+92")
}
