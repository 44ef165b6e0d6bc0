test "each dial turns its own reading, and turns back" {
  dial = each(Dial.all)
  (there, back) = if dial is :homes { (Turn.down, Turn.up) } else { (Turn.up, Turn.down) }
  var choices = Choices {}
  choices.turn(dial, there)
  expect choices.reading(dial) != Choices {}.reading(dial)
  choices.turn(dial, back)
  expect choices == Choices {}
}

test "dials stop at their ends" {
  var choices = Choices {}
  for dial in Dial.all {
    for _ in 0..200 { choices.turn(dial, :up) }
  }

  expect Dial.all.map(dial => choices.reading(dial)).join(" ")
    == "99 99 99 201 good 100% 100% 100% 3rd 2nd 1st"
  for dial in Dial.all {
    for _ in 0..300 { choices.turn(dial, :down) }
  }

  expect Dial.all.map(dial => choices.reading(dial)).join(" ")
    == "0 0 0 0 poor 0% 0% 0% 1st 2nd 3rd"
}
