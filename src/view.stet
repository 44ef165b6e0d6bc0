// The frame around every page, and the keys that work on more than one.
import extra/term_ui as ui
import extra/tui { Style }
import ./app { App, Question }
import ./blackouts_page
import ./build_page
import ./calendar { date_text, time_text }
import ./help
import ./live_page
import ./look
import ./playback { Page, Playback }
import ./report_page
import ./study_page
import ./year { Year }
import ./years_page

pub fn show(edit app: App) {
  title_bar(app)
  if app.is_showing_help {
    help.show()
    if ui.is_pressed(:escape) { app.is_showing_help = false }
  } else if app.is_showing_study {
    study_page.show(edit app)
  } else if app.playback is none {
    build_page.show(edit app)
  } else {
    year_pages(edit app)
  }

  if ui.is_pressed(:char('?')) { app.is_showing_help = not app.is_showing_help }
  if ui.is_pressed(:char('q')) {
    if app.has_years_to_lose() { app.question = :quit } else { ui.quit() }
  }

  if app.question is some(question) { ask(question, edit app) }
}

fn title_bar(app: App) {
  ui.row(padding: (1, 0), style: Style { reverse: true }, () => {
    ui.label("Wind and Sun Island", style: look.strong)
    playback = app.playback else return
    for page in Page.all {
      ui.label(" {page.key} {page.title} ", style: Style { reverse: page == playback.page })
    }

    ui.spacer()
    ui.label(clock_text(playback))
  })
}

fn clock_text(playback: Playback) -> Text {
  if playback.year.is_over() { return "The year is over" }

  shown = playback.year.now() - 1
  pace = if playback.is_paused { "paused" } else { playback.speed.title }
  "{date_text(shown)} {time_text(shown)} {pace.pad_start(6)}"
}

fn year_pages(edit app: App) {
  current_page(edit app)
  if app.playback is some(playback) { key_help(playback) }
  time_keys(edit app)
  if edit app.playback is some(playback) { battery_keys(edit playback) }
  if ui.is_pressed(:char('n')) { app.ask_for_new_year() }
}

fn current_page(edit app: App) {
  edit playback = app.playback else return
  for page in Page.all {
    if ui.is_pressed(:char(page.key)) { playback.page = page }
  }

  match playback.page {
    :live => live_page.show(edit app)
    :report => report_page.show(playback.year.logbook)
    :blackouts => blackouts_page.show(edit playback)
    :years => finished_years(edit app)
  }
}

fn finished_years(edit app: App) {
  outcomes = app.outcomes()
  edit playback = app.playback else return
  years_page.show(outcomes, app.prices, edit playback.year_row)
}

fn key_help(playback: Playback) {
  var keys: List<(Str, Str)> = match playback.page {
    :live => [("↑↓←→", "orders"), ("z", "zoom")]
    :report => []
    :years => [("↑↓", "choose")]
    :blackouts => [
      ("↑↓", "choose"),
      ("Enter", if playback.is_graphing_blackout { "list" } else { "graphs" }),
    ]
  }

  if not playback.year.is_over() {
    keys.extend([("Space", "pause"), ("+-", "speed"), ("e", "end")])
  }

  look.key_line(keys + [("n", "new"), ("?", "help"), ("q", "quit")])
}

fn time_keys(edit app: App) {
  // However time is moved on, the steps are run with the orders that are on the dials.
  claim before Year.run(_, _, policy) { policy == old app.choices.policy }
  claim app.choices == old app.choices

  edit playback = app.playback else return
  policy = app.choices.policy
  if playback.is_moving() and app.question is none and ui.every("beat", playback.speed.beat) {
    playback.run(playback.speed.steps, policy)
  }

  if ui.is_pressed(:char(' ')) { playback.is_paused = not playback.is_paused }
  if ui.is_pressed(:char('+')) or ui.is_pressed(:char('=')) { playback.change_speed(1) }
  if ui.is_pressed(:char('-')) { playback.change_speed(-1) }
  if ui.is_pressed(:char('z')) { playback.next_zoom() }
  if ui.is_pressed(:char('.')) { playback.single_step(policy) }
  if ui.is_pressed(:char('b')) { playback.skip_to_blackout(policy) }
  if ui.is_pressed(:char('e')) { playback.skip_to_end(policy) }
}

fn battery_keys(edit playback: Playback) {
  if ui.is_pressed(:char(']')) { playback.hire_batteries(1) }
  if ui.is_pressed(:char('[')) { playback.hire_batteries(-1) }
}

// Returns a question's title, and what `y` does.
table wording_of(question: Question) -> (Str, Str) {
  :abandon => ("Abandon this year?", "abandon it")
  :quit    => ("Quit and lose these years?", "quit")
}

// No other key works until the question is answered.
fn ask(question: Question, edit app: App) {
  (title, action) = wording_of(question)
  ui.dialog(question.name, title, () => {
    look.key_line([("y", action), ("Esc", "carry on")])
    if ui.is_pressed(:char('y')) {
      match question {
        :abandon => app.back_to_building()
        :quit => ui.quit()
      }
    }

    if ui.is_pressed(:escape) { app.question = none }
  })
}
