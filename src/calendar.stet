// Time on the island. A step is a quarter of an hour, and step 0 begins at midnight on 1 January.
import ./units { steps_per_hour }

pub type Step = Size

pub const steps_per_day = 24 * steps_per_hour
pub const steps_per_year = 365 * steps_per_day

pub table Month | title: Str | days: Size {
  january       | "Jan"      | 31
  february      | "Feb"      | 28
  march         | "Mar"      | 31
  april         | "Apr"      | 30
  may           | "May"      | 31
  june          | "Jun"      | 30
  july          | "Jul"      | 31
  august        | "Aug"      | 31
  september     | "Sep"      | 30
  october       | "Oct"      | 31
  november      | "Nov"      | 30
  december      | "Dec"      | 31
}

pub fn Month.first_step(self) -> Step {
  Month.all[..Int(self)].sum(month => month.days) * steps_per_day
}

pub fn hour_of_day(step: Step) -> Size { step % steps_per_day / steps_per_hour }

// A forecast can reach past 31 December, into the next January.
pub fn date_text(step: Step) -> Text {
  in_year = step % steps_per_year
  month = Month.all.last_where(month => month.first_step() <= in_year)
    else panic("January begins at step 0")
  "{(in_year - month.first_step()) / steps_per_day + 1} {month.title}"
}

pub fn time_text(step: Step) -> Text {
  "{hour_of_day(step).zero_pad(2)}:{minutes_past_hour(step).zero_pad(2)}"
}

pub fn duration_text(steps: Size) -> Text {
  (hours, minutes) = (steps / steps_per_hour, minutes_past_hour(steps))
  if minutes == 0 { return "{hours.with_commas()} h" }
  if hours == 0 { "{minutes} min" } else { "{hours.with_commas()} h {minutes}" }
}

fn minutes_past_hour(steps: Size) -> Size { steps % steps_per_hour * 60 / steps_per_hour }

test date_text {
  0      => "1 Jan"
  2975   => "31 Jan"
  2976   => "1 Feb"
  35_039 => "31 Dec"
  35_040 => "1 Jan"
}

test "each month begins on its usual day of the year" {
  expect Month.all.map(month => month.first_step() / steps_per_day)
    == [0, 31, 59, 90, 120, 151, 181, 212, 243, 273, 304, 334]
}

test time_text {
  0  => "00:00"
  95 => "23:45"
  97 => "00:15"
}

test duration_text {
  0 => "0 h"
  3 => "45 min"
  9 => "2 h 15"
}
