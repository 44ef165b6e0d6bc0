// The balance of all the energy that moved, in one step or in several. It's the grid's flows, and
// also the charge that left with batteries that were sent back, which never reached the grid.
import ./grid { Flows, Supply }
import ./units { Wh }

pub type Books {
  pub readonly supply: Supply,
  pub readonly discharged: Wh,
  pub readonly used: Wh,
  pub readonly stored: Wh,
  pub readonly lost: Wh,
  pub readonly spilled: Wh,
}
  // No energy appears or vanishes.
  claim @supply.wind + @supply.sun + @supply.diesel + @discharged
    == @used + @stored + @lost + @spilled

// Charge that was sent back is both discharged and lost. Every other figure is the grid's.
pub spec fn accounts_for(books: Books, flows: Flows, charge_sent_back: Wh) -> Bool {
  books.discharged == flows.discharged + charge_sent_back
    and books.lost == flows.lost + charge_sent_back
    and books.supply == flows.supply
    and books.used == flows.used()
    and books.stored == flows.stored
    and books.spilled == flows.spilled
}

pub fn Books.new(flows: Flows, charge_sent_back: Wh) -> Books {
  Books {
    supply: flows.supply,
    discharged: flows.discharged + charge_sent_back,
    used: flows.used(),
    stored: flows.stored,
    lost: flows.lost + charge_sent_back,
    spilled: flows.spilled,
  }
}
