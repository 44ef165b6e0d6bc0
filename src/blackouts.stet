// What a blackout is, and what caused it.
import ./calendar { Step }
import ./customers { Loads }
import ./equipment { Equipment, is_storm }
import ./island { Record }

// The letter marks a blackout on the graphs.
pub table Cause  | letter: Str | title: Str {
  wrong_forecast | "F"         | "Forecast was wrong"
  storm          | "S"         | "Storm stopped turbines"
  overload       | "D"         | "Diesel was too small"
  kept_back      | "L"         | "Last reserve was kept"
}

// Returns why somebody was cut in this step, or none if nobody was.
pub fn cause_of(record: Record, equipment: Equipment) -> Cause? {
  claim (result is none) == (record.flows.cut.total() == 0)

  cut = record.flows.cut.total()
  if cut == 0 { return none }
  if cut <= min(record.battery.charge, record.battery.rate - record.flows.discharged) {
    return :kept_back
  }

  if record.diesel is :running { return :overload }
  if equipment.turbines > 0 and is_storm(record.sky) { :storm } else { :wrong_forecast }
}

// An unbroken run of steps with the same cause, from `start` until just before `end`.
pub data Blackout { start: Step, end: Step, cause: Cause, cut: Loads }

pub fn Blackout.steps(self) -> Size { @end - @start }
