import ./screens { seen_in }

fn drawn(columns: [Column], least_top: Size) -> Frame {
  var frame = Frame.new((10, 2))
  draw(edit frame, columns, least_top)
  frame
}

fn bar(value: Size) -> Column { Column { layers: [Layer { value, color: :red }] } }

test round_top {
  1      => 1
  7      => 8
  100    => 100
  101    => 150
  14_900 => 15_000
}

test "bars are drawn to an eighth of a cell" {
  expect drawn([bar(0), bar(25), bar(75), bar(100)], 100).text().lines()
    == ["  100┤  ▄█", "    0┤ ▄██"]
}

test "the scale grows to fit the highest bar or mark" {
  expect drawn([bar(100), Column { mark: 190 }], 100).text().lines() == ["  200┤ ⠉", "    0┤█"]
}

test "a large scale is given in thousands" {
  expect drawn([bar(29_000)], 10).text().starts_with("  30k┤")
}

test "two layers share a cell" {
  expect cell([:cyan, :cyan, :cyan, :red, :red, :red, :red, :red], 0)
    == ("▃", Style { color: :cyan, background: :red })
}

test "any columns can be drawn at any size" (values: List<(u32, u32)>, width: u8, height: u8) {
  var frame = Frame.new((Int(width), Int(height)))
  draw(edit frame, values.map(((value, mark)) => Column { ..bar(value), mark: Int(mark) }), 1)
}

test "a mark doesn't hide the top of its bar" {
  expect drawn([Column { ..bar(25), mark: 30 }, Column { ..bar(75), mark: 30 }], 100).text().lines()
    == ["  100┤ ▄", "    0┤▄⠒"]
}

test "a sliver of wind doesn't color the waste above it" {
  layers = [Layer { value: 45, color: look.wind }, Layer { value: 30, color: look.wasted }]
  expect seen_in(drawn([Column { layers }], 80), scale_width).count(color => color == look.wasted)
    >= 6
}

type Thickness = Int where 0 <= it <= 6

// On this scale, a layer's value is its thickness in eighths of a cell.
test "a cell leaves a layer out only for want of a color, and never for a thinner one" (
  thicknesses: [Thickness; 6],
  mark: Thickness?,
) {
  colors = [look.cut, look.wind, look.sun, look.diesel, look.battery, look.wasted]
  layers = List.filled_by(6, at => Layer { value: thicknesses[at], color: colors[at] })
  var frame = Frame.new((scale_width + 1, 5))
  draw(edit frame, [Column { layers, mark: mark.map(value => 5 * value) }], 40)

  var stack = layers.flat_map(layer => List.filled(layer.value, layer.color))
  stack.grow_to(40, :usual)
  column = seen_in(frame, scale_width)
  expect column.map(color => color is :usual) == stack.map(color => color is :usual)

  for row, line in frame.text().lines().reversed() {
    (real, seen) = (stack[row * 8..row * 8 + 8], column[row * 8..row * 8 + 8])
    expect seen.all(color => real.has(color))

    // Dots take one of a cell's two colors, as does the blank above a bar.
    room = if dots.any(dot => line.contains(dot)) { 1 } else { 2 }
    expect Set.of(seen).size == min(Set.of(real).size, room)
    for at, color in real {
      if seen.has(color) {
        expect seen[at] == color
        continue
      }

      // A cut is the one thing that's shown however thin it is.
      expect color != look.cut
      for shown in seen.filter(other => other is not :usual and other != look.cut) {
        expect real.count(other => other == shown) >= real.count(other => other == color)
      }
    }
  }
}
