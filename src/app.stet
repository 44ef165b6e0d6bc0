// The state of the interface, and what students can do to it. There's nothing about the screen
// here.
import ./choices { Choices, Dial }

pub data App { choices: Choices = Choices {}, dial: Dial = :turbines }

pub fn App.dials(self) -> List<Dial> { copy Dial.all }

// Selects the dial that's this many rows further down, going round at the ends.
pub fn App.move_selection(edit self, rows: Int) {
  dials = @dials()
  at = dials.find(@dial) else panic("the selected dial is on the screen")
  @dial = dials[(at + rows).floor_mod(dials.size)]
}
