// Shares out one step's energy. This is the only place where a customer is cut.
import ./battery { Battery, charging_loss }
import ./customers { Customer, Loads, Priorities }
import ./units { Wh }

pub data Supply { wind: Wh = 0, sun: Wh = 0, diesel: Wh = 0 }

pub fn Supply.total(self) -> Wh { @wind + @sun + @diesel }

pub data Request {
  // What each customer can't do without in this step.
  needs: Loads,
  // Work on flexible jobs that could still wait.
  early_work: Loads = Loads {},
  priorities: Priorities = Priorities {},
  // The charge that only the first priority may use.
  kept: Wh = 0,
}

// What went through the grid, in one step or in several. Charge that was sent back with a battery
// didn't, so it's only in `Books`.
pub type Flows {
  pub readonly supply: Supply = Supply {},
  pub readonly discharged: Wh = 0,
  pub readonly served: Loads = Loads {},
  pub readonly early_work: Loads = Loads {},
  pub readonly stored: Wh = 0,
  pub readonly lost: Wh = 0,
  pub readonly spilled: Wh = 0,
  // What was needed and not served.
  pub readonly cut: Loads = Loads {},
}
  // No energy appears or vanishes.
  claim @supply.wind + @supply.sun + @supply.diesel + @discharged
    == exact_total(@served) + exact_total(@early_work) + @stored + @lost + @spilled

pub spec fn exact_total(loads: Loads) -> Int { loads.homes + loads.dairy + loads.freezer }

pub fn Flows.zero() -> Flows { Flows {} }

pub fn Flows.used(self) -> Wh {
  claim result == exact_total(@served) + exact_total(@early_work)

  @served.total() + @early_work.total()
}

pub fn Flows.plus(self, other: Flows) -> Flows {
  Flows {
    supply: Supply {
      wind: @supply.wind + other.supply.wind,
      sun: @supply.sun + other.supply.sun,
      diesel: @supply.diesel + other.supply.diesel,
    },
    discharged: @discharged + other.discharged,
    served: @served.plus(other.served),
    early_work: @early_work.plus(other.early_work),
    stored: @stored + other.stored,
    lost: @lost + other.lost,
    spilled: @spilled + other.spilled,
    cut: @cut.plus(other.cut),
  }
}

// Nobody is cut while a customer of lower priority gets anything.
pub spec fn cuts_lowest_first(flows: Flows, priorities: Priorities) -> Bool {
  (flows.cut.get(priorities.first) == 0 or flows.served.get(priorities.second) == 0)
    and (flows.cut.get(priorities.first) == 0 or flows.served.get(priorities.last) == 0)
    and (flows.cut.get(priorities.second) == 0 or flows.served.get(priorities.last) == 0)
}

// Nobody is cut while energy goes elsewhere, or while the battery could give them more. `after` is
// the battery at the end of the step.
pub spec fn cuts_only_as_needed(flows: Flows, after: Battery, first: Customer, kept: Int) -> Bool {
  every customer: Customer {
    if flows.cut.get(customer) > 0 {
      flows.spilled + flows.stored + flows.lost + exact_total(flows.early_work) == 0
        and (flows.discharged == after.rate
          or after.charge <= if customer == first { 0 } else { kept })
    }
  }
}

pub fn settle(supply: Supply, request: Request, edit battery: Battery) -> Flows {
  claim result.supply == supply
  claim every customer: Customer {
    result.served.get(customer) + result.cut.get(customer) == request.needs.get(customer)
      and result.early_work.get(customer) <= request.early_work.get(customer)
  }

  claim cuts_lowest_first(result, request.priorities)
  claim cuts_only_as_needed(result, battery, request.priorities.first, request.kept)

  // The flows are what really happened to the battery.
  claim battery.charge == old battery.charge + result.stored - result.discharged
  claim battery.capacity == old battery.capacity and battery.rate == old battery.rate
  claim result.discharged <= battery.rate and result.stored + result.lost <= battery.rate

  // A tenth of what goes in is lost, and nothing goes in while something comes out.
  claim result.lost == (result.stored + result.lost) / 10
  claim result.stored == 0 or result.discharged == 0

  // Nothing is spilled that the battery could have taken.
  claim if result.spilled > 0 {
    result.discharged == 0
      and (battery.charge == battery.capacity or result.stored + result.lost == battery.rate)
  }

  // Nor is anything spilled that a job asked for.
  claim if result.spilled > 0 { result.early_work == request.early_work }

  // The charge that's kept goes to nobody but the first priority.
  claim if result.discharged > 0 and battery.charge < request.kept {
    result.used() == result.served.get(request.priorities.first)
  }

  generated = supply.total()
  for_first = generated + battery.can_give(0)
  for_others = generated + battery.can_give(request.kept)
  served = share_out(request.needs, request.priorities, for_first, for_others)
  cut = request.needs.minus(served)
  for_jobs = max(for_others - served.total(), 0)
  early_work = share_out(request.early_work, request.priorities, for_jobs, for_jobs)
  used = served.total() + early_work.total()

  if used > generated {
    discharged = used - generated
    battery.discharge(discharged)
    return Flows { supply, discharged, served, early_work, cut }
  }

  intake = min(generated - used, battery.can_take())
  battery.take_in(intake)
  lost = charging_loss(intake)
  spilled = generated - used - intake
  Flows { supply, served, early_work, stored: intake - lost, lost, spilled, cut }
}

// Gives each customer in turn what it wants, until the total reaches the limit for that customer.
fn share_out(wanted: Loads, priorities: Priorities, for_first: Wh, for_others: Wh) -> Loads {
  var given = Loads {}
  for customer in priorities.in_order() {
    limit = if customer == priorities.first { for_first } else { for_others }
    given.set(customer, min(wanted.get(customer), max(limit - given.total(), 0)))
  }

  given
}
