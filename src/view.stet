// The frame around every page, and the keys that work on more than one.
import extra/term_ui as ui
import extra/tui { Style }
import ./app { App, Question }
import ./blackouts_page
import ./build_page
import ./calendar { date_text, time_text }
import ./choices { Choices }
import ./costs { Prices }
import ./help
import ./live_page
import ./look
import ./operator { Policy }
import ./outcome { Outcome }
import ./playback { Page, Playback }
import ./report_page
import ./study_page
import ./year { Year }
import ./years_page

pub fn show(edit app: App) {
  title_bar(app)
  if app.is_showing_help {
    help.show()
    if ui.is_pressed(:escape) { app.is_showing_help = false }
  } else {
    current_screen(edit app)
  }

  if ui.is_pressed(:char('?')) { app.is_showing_help = not app.is_showing_help }
  if ui.is_pressed(:char('q')) {
    if app.has_years_to_lose() { app.question = :quit } else { ui.quit() }
  }

  if app.question is some(question) { ask(question, edit app) }
}

fn title_bar(app: App) {
  ui.row(padding: (1, 0), style: Style { reverse: true }, () => {
    ui.label("Wind and Sun Island", style: look.strong)
    :year(playback) = app.screen else return
    for page in Page.all {
      ui.label(" {page.key} {page.title} ", style: Style { reverse: page == playback.page })
    }

    ui.spacer()
    ui.label(clock_text(playback))
  })
}

fn clock_text(playback: Playback) -> Text {
  if playback.year.is_over() { return "The year is over" }

  shown = playback.year.now() - 1
  pace = if playback.is_paused { "paused" } else { playback.speed.title }
  "{date_text(shown)} {time_text(shown)} {pace.pad_start(6)}"
}

fn current_screen(edit app: App) {
  // The orders that time is moved on with are the ones on the dials.
  claim every time_keys(_, policy, _) returned _ { policy == app.choices.policy }

  match edit app.screen {
    :building => build_page.show(edit app)
    :study => study_page.show(edit app)
    :year(playback) => {
      current_page(edit playback, edit app.choices, app.earlier_years, app.prices)
      key_help(playback)
      time_keys(edit playback, app.choices.policy, is_waiting: app.question is not none)
      battery_keys(edit playback)
      if ui.is_pressed(:char('n')) { app.ask_for_new_year() }
    }
  }
}

fn current_page(
  edit playback: Playback,
  edit choices: Choices,
  earlier_years: [Outcome],
  prices: Prices,
) {
  for page in Page.all {
    if ui.is_pressed(:char(page.key)) { playback.page = page }
  }

  match playback.page {
    :live => live_page.show(edit playback, edit choices)
    :report => report_page.show(playback.year.logbook)
    :blackouts => blackouts_page.show(edit playback)
    :years =>
      years_page.show(playback.outcomes_after(earlier_years), prices, edit playback.year_row)
  }
}

fn key_help(playback: Playback) {
  var keys: List<(Str, Str)> = match playback.page {
    :live => [("↑↓←→", "orders"), ("z", "zoom")]
    :report => []
    :years => [("↑↓", "choose")]
    :blackouts => [
      ("↑↓", "choose"),
      ("Enter", if playback.is_graphing_blackout { "list" } else { "graphs" }),
    ]
  }

  if not playback.year.is_over() {
    keys.extend([("Space", "pause"), ("+-", "speed"), ("e", "end")])
  }

  look.key_line(keys + [("n", "new"), ("?", "help"), ("q", "quit")])
}

fn time_keys(edit playback: Playback, policy: Policy, is_waiting: Bool) {
  // However time is moved on, the steps are run with these orders.
  claim before Year.run(_, _, orders) { orders == policy }

  if playback.is_moving() and not is_waiting and ui.every("beat", playback.speed.beat) {
    playback.run(playback.speed.steps, policy)
  }

  if ui.is_pressed(:char(' ')) { playback.is_paused = not playback.is_paused }
  if ui.is_pressed(:char('+')) or ui.is_pressed(:char('=')) { playback.change_speed(1) }
  if ui.is_pressed(:char('-')) { playback.change_speed(-1) }
  if ui.is_pressed(:char('z')) { playback.next_zoom() }
  if ui.is_pressed(:char('.')) { playback.single_step(policy) }
  if ui.is_pressed(:char('b')) { playback.skip_to_blackout(policy) }
  if ui.is_pressed(:char('e')) { playback.skip_to_end(policy) }
}

fn battery_keys(edit playback: Playback) {
  if ui.is_pressed(:char(']')) { playback.hire_batteries(1) }
  if ui.is_pressed(:char('[')) { playback.hire_batteries(-1) }
}

// Returns a question's title, and what `y` does.
table wording_of(question: Question) -> (Str, Str) {
  :abandon => ("Abandon this year?", "abandon it")
  :quit    => ("Quit and lose these years?", "quit")
}

// No other key works until the question is answered.
fn ask(question: Question, edit app: App) {
  (title, action) = wording_of(question)
  ui.dialog(question.name, title, () => {
    look.key_line([("y", action), ("Esc", "carry on")])
    if ui.is_pressed(:char('y')) {
      match question {
        :abandon => app.back_to_building()
        :quit => ui.quit()
      }
    }

    if ui.is_pressed(:escape) { app.question = none }
  })
}
