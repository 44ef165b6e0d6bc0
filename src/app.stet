// The state of the interface, and what students can do to it. Nothing here draws or reads keys.
import ./choices { Choices, Dial, Turn }
import ./costs { Prices }
import ./customers { Customer }
import ./findings
import ./outcome { Outcome }
import ./playback { Playback }
import ./study { Study, reserve_of }
import ./year { Year }

// What students can be asked to confirm.
pub type Question = abandon | quit

// The help, or a question, can be shown over any of these.
pub type Screen = building | study | year(Playback)

pub data App {
  screen: Screen = :building,
  choices: Choices = Choices {},
  // The dial that's selected on the build screen.
  dial: Dial = :turbines,
  prices: Prices = Prices {},
  // The customer whose price is selected on the study's page.
  price_dial: Customer = :homes,
  earlier_years: List<Outcome> = [],
  // The latest study, which is kept while its page isn't showing. At first it has run nothing.
  study: Study = Study.new(Choices {}),
  // The year or the study waits until this is answered.
  question: Question? = none,
  is_showing_help: Bool = false,
}

pub fn App.move_price_selection(edit self, rows: Int) {
  @price_dial = Customer.all[(Int(@price_dial) + rows).floor_mod(Customer.all.size)]
}

pub fn App.turn_price(edit self, turn: Turn) {
  // No year, order or study changes with a price.
  claim identical(self, App { ..old self, prices: @prices })

  @prices.turn(@price_dial, turn)
}

pub fn App.start_year(edit self) {
  claim @screen is :year(playback) and playback.year.plan == old @choices.plan
  claim before Year.run(_, _, policy) { policy == old @choices.policy }
  claim @choices == old @choices

  @screen = :year(Playback.new(@choices.plan, @choices.policy))
}

pub fn App.open_study(edit self) {
  // The study that's shown is never one of other dials, and one of these dials is never lost.
  claim @study.is_for(@choices)
  claim if (old @study).is_for(old @choices) { @study == old @study }
  claim @choices == old @choices

  if not @study.is_for(@choices) { @study = Study.new(@choices) }
  @screen = :study
}

// This does nothing until the study is finished.
pub fn App.use_best_reserve(edit self) {
  best = findings.best(@study.outcomes, @prices) else return
  @choices.policy.diesel_reserve = reserve_of(best)
  @screen = :building
}

pub fn App.ask_for_new_year(edit self) {
  if @screen is :year(playback) and not playback.year.is_over() {
    @question = :abandon
  } else {
    @back_to_building()
  }
}

// Returns every year that has been run to its end, including the one on the screen.
pub fn App.outcomes(self) -> List<Outcome> {
  if @screen is :year(playback) { playback.outcomes_after(@earlier_years) } else { @earlier_years }
}

pub fn App.has_years_to_lose(self) -> Bool { @screen is :year(_) or not @earlier_years.is_empty() }

pub fn App.back_to_building(edit self) {
  @earlier_years = @outcomes()
  @screen = :building
  @question = none
  @dial = :turbines
}
