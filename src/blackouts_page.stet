// The list of every blackout, with the story of the one that's selected.
import extra/term_ui as ui
import ./amounts { energy_text }
import ./blackouts { Blackout }
import ./calendar { date_text, duration_text, time_text }
import ./customers { Customer }
import ./graphs
import ./playback { Playback }
import ./story { story_of }

const columns = [
  ui.TableColumn { title: "Began", width: :fixed(12), align: :right },
  ui.TableColumn { title: "Lasted", width: :fixed(8), align: :right },
  ui.TableColumn { title: "Cause", width: :fixed(24) },
  ui.TableColumn { title: "Homes", width: :fixed(9), align: :right },
  ui.TableColumn { title: "Dairy", width: :fixed(9), align: :right },
  ui.TableColumn { title: "Freezer", width: :fixed(9), align: :right },
]

pub fn show(edit playback: Playback) {
  blackouts = playback.year.logbook.blackouts[..]
  if blackouts.is_empty() {
    ui.label("Nobody has been cut this year.")
    return ui.spacer()
  }

  if ui.is_pressed(:enter) {
    playback.is_graphing_blackout = not playback.is_graphing_blackout
  }

  playback.blackout = ui.table_list(
    "blackouts",
    columns,
    blackouts.size,
    playback.blackout,
    height: if playback.is_graphing_blackout { :fixed(2) } else { :fill },
    (row, column) => ui.label(cell_text(blackouts[row], column), align: columns[column].align),
  )

  selected = blackouts[playback.blackout]
  if playback.is_graphing_blackout {
    graphs.show(playback.year, selected.start, :quarter_hour)
  } else {
    ui.separator()
  }

  ui.column(height: :fixed(4), () => ui.text(story_of(selected, playback.year.logbook)))
}

fn cell_text(blackout: Blackout, column: Size) -> Text {
  match column {
    0 => "{date_text(blackout.start)} {time_text(blackout.start)}"
    1 => duration_text(blackout.steps())
    2 => "{blackout.cause.letter} {blackout.cause.title}"
    else => {
      cut = blackout.cut.get(Customer.all[column - 3])
      if cut == 0 { "-" } else { energy_text(cut) }
    }
  }
}
