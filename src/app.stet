// The state of the interface, and what students can do to it. There's nothing about the screen
// here.
import ./choices { Choices, Dial, Turn, policy_dials }
import ./costs { Prices }
import ./customers { Customer }
import ./findings
import ./outcome { Outcome, outcome_of }
import ./playback { Playback }
import ./study { Study, reserve_of }
import ./year { Year }

// What students can be asked to confirm.
pub type Question = abandon | quit

pub data App {
  choices: Choices = Choices {},
  dial: Dial = :turbines,
  prices: Prices = Prices {},
  // The customer whose price is selected on the study's page.
  price_dial: Customer = :homes,
  // This is none while the island is being built.
  playback: Playback? = none,
  earlier_years: List<Outcome> = [],
  // The latest study, which is kept while its page isn't showing.
  study: Study? = none,
  is_showing_study: Bool = false,
  // The year or the study waits until this is answered.
  question: Question? = none,
  is_showing_help: Bool = false,
}

pub fn App.dials(self) -> List<Dial> {
  if @playback is none { copy Dial.all } else { copy policy_dials }
}

// Selects the dial that's this many rows further down, going round at the ends.
pub fn App.move_selection(edit self, rows: Int) {
  dials = @dials()
  at = dials.find(@dial) else panic("the selected dial is on the screen")
  @dial = dials[(at + rows).floor_mod(dials.size)]
}

pub fn App.move_price_selection(edit self, rows: Int) {
  @price_dial = Customer.all[(Int(@price_dial) + rows).floor_mod(Customer.all.size)]
}

pub fn App.turn_price(edit self, turn: Turn) {
  // No year, order or study changes with a price.
  claim identical(self, App { ..old self, prices: @prices })

  @prices.turn(@price_dial, turn)
}

pub fn App.start_year(edit self) {
  claim @playback is some(playback) and playback.year.plan == old @choices.plan
  claim before Year.run(_, _, policy) { policy == old @choices.policy }
  claim @choices == old @choices

  @playback = Playback.new(@choices.plan, @choices.policy)
  @dial = :diesel_reserve
}

pub fn App.open_study(edit self) {
  // The study that's shown is never one of other dials, and one of these dials is never lost.
  claim @study is some(study) and study.is_for(@choices)
  claim if old @study is some(kept) and kept.is_for(old @choices) { @study == old @study }
  claim @choices == old @choices

  if not (@study is some(kept) and kept.is_for(@choices)) { @study = Study.new(@choices) }
  @is_showing_study = true
}

// This does nothing until the study is finished.
pub fn App.use_best_reserve(edit self) {
  study = @study else return
  best = findings.best(study.outcomes, @prices) else return
  @choices.policy.diesel_reserve = reserve_of(best)
  @is_showing_study = false
}

pub fn App.ask_for_new_year(edit self) {
  if @playback is some(playback) and not playback.year.is_over() {
    @question = :abandon
  } else {
    @back_to_building()
  }
}

// Returns every year that has been run to its end, including the one on the screen.
pub fn App.outcomes(self) -> List<Outcome> {
  if @playback is some(playback) and outcome_of(playback.year) is some(latest) {
    return @earlier_years + [latest]
  }

  @earlier_years
}

pub fn App.has_years_to_lose(self) -> Bool {
  @playback is not none or not @earlier_years.is_empty()
}

pub fn App.back_to_building(edit self) {
  @earlier_years = @outcomes()
  @playback = none
  @question = none
  @dial = :turbines
}
