// A year on the screen, and how fast it's going.
import ./calendar { steps_per_year }
import ./choices { Dial }
import ./equipment { max_count }
import ./graphs { Zoom }
import ./island { Record }
import ./operator { Policy }
import ./outcome { Outcome, outcome_of }
import ./year { Plan, Year, goes_on_with }

// A year moves on by `steps` at each `beat`.
pub table Speed | title: Str | beat: Duration | steps: Size {
  crawl         | "1 h/s"    | 250ms          | 1
  slow          | "6 h/s"    | 125ms          | 3
  fast          | "1 d/s"    | 125ms          | 12
  fastest       | "7 d/s"    | 125ms          | 84
}

pub table Page | key: Char | title: Str {
  live         | '1'       | "Live"
  report       | '2'       | "Report"
  blackouts    | '3'       | "Blackouts"
  years        | '4'       | "Years"
}

pub data Playback {
  year: Year,
  page: Page = :live,
  speed: Speed = :slow,
  is_paused: Bool = false,
  zoom: Zoom = :hour,
  // The dial that's selected on the live page.
  dial: Dial = :diesel_reserve,
  // The row that's selected in the list of blackouts.
  blackout: Size = 0,
  is_graphing_blackout: Bool = false,
  // The row that's selected in the table of years, where the latest is first.
  year_row: Size = 0,
}

pub spec fn Playback.records(self) -> [Record] { @year.logbook.records }

// The first step is run at once, so that there's always a present to show.
pub fn Playback.new(plan: Plan, policy: Policy) -> Playback {
  claim result.year.plan == plan
  claim result.records().size == 1 and result.records()[0].policy == policy
  claim result.records()[0].batteries == result.year.next_batteries() == plan.equipment.batteries

  var year = Year.new(plan)
  year.run(1, policy)
  Playback { year }
}

pub fn Playback.is_moving(self) -> Bool { not @is_paused and not @year.is_over() }

// Returns the years that were finished before this one, and then this one if it's over.
pub fn Playback.outcomes_after(self, earlier: [Outcome]) -> List<Outcome> {
  if outcome_of(@year) is some(latest) { earlier + [latest] } else { earlier }
}

// When the year ends, the report comes up by itself, and the table of years selects it.
pub fn Playback.run(edit self, steps: Size, policy: Policy) {
  claim goes_on_with(policy, @year, old @year)
  claim @records().size == min((old self).records().size + steps, steps_per_year)

  if @year.is_over() { return }

  @year.run(steps, policy)
  if @year.is_over() { (@page, @year_row) = (:report, 0) }
}

// Hires this many, or sends them back if it's negative. The number stops at the ends of its range.
pub fn Playback.hire_batteries(edit self, more: Int) {
  claim @records() == (old self).records() and @year.plan == old @year.plan
  claim if (old @year).is_over() {
    identical(self, old self)
  } else {
    @year.next_batteries() == min(max((old @year).next_batteries() + more, 0), 99)
  }

  if @year.is_over() { return }

  @year.set_batteries((@year.next_batteries() + more).clamp(0, max_count))
}

pub fn Playback.change_speed(edit self, notches: Int) {
  @speed = Speed.all.get(Int(@speed) + notches) else @speed
}

pub fn Playback.next_zoom(edit self) { @zoom = Zoom.all[(Int(@zoom) + 1) % Zoom.all.size] }

pub fn Playback.single_step(edit self, policy: Policy) {
  claim goes_on_with(policy, @year, old @year)

  @is_paused = true
  @run(1, policy)
}

// Pauses at the first step of the next blackout.
pub fn Playback.skip_to_blackout(edit self, policy: Policy) {
  claim goes_on_with(policy, @year, old @year)

  @is_paused = true
  so_far = @year.logbook.blackouts.size
  while not @year.is_over() and @year.logbook.blackouts.size == so_far { @run(1, policy) }
  if @year.logbook.blackouts.size > so_far { @blackout = so_far }
}

pub fn Playback.skip_to_end(edit self, policy: Policy) {
  claim goes_on_with(policy, @year, old @year)
  claim @records().size == steps_per_year

  @run(steps_per_year, policy)
}
