// What the forecaster says the weather will be. It holds nothing of what the weather really does.
import ./calendar { Step }
import ./sky { Sky }
import ./units { steps_per_hour }

// A new forecast comes every six hours, and covers a day.
pub const issue_interval = 6 * steps_per_hour
pub const forecast_steps = 24 * steps_per_hour

// `error` scales all of the forecaster's mistakes.
pub table Quality | error: F64 {
  poor            | 1.8
  fair            | 1.0
  good            | 0.4
}

pub data Forecast { issued_at: Step, skies: List<Sky> } where skies.size == forecast_steps

pub fn Forecast.at(self, step: Step) -> Sky {
  require @issued_at <= step < @issued_at + forecast_steps

  @skies[step - @issued_at]
}
