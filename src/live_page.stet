// The page that follows a year as it runs.
import extra/term_ui as ui
import extra/tui { Style }
import ./amounts { charge_text, energy_text, fuel_text, kilowatts }
import ./books { Books }
import ./calendar { duration_text }
import ./choices { Choices, policy_dials }
import ./customers { Customer }
import ./dials
import ./graphs
import ./island { Record }
import ./jobs { job_of }
import ./logbook { Logbook }
import ./look
import ./operator { Reason }
import ./playback { Playback }
import ./units { Wh }

pub fn show(edit playback: Playback, edit choices: Choices) {
  ui.row(height: :fill, gap: 1, () => {
    graphs.show(playback.year, playback.year.now() - 1, playback.zoom)
    ui.column(width: :fixed(dials.width), () => {
      dials.show(policy_dials, edit playback.dial, edit choices)
      dials.show_batteries(playback.year.next_batteries())
      present(playback.year.latest())
      year_so_far(playback.year.logbook)
    })
  })

  ui.label(operator_text(playback.year.latest()))
  ui.label(balance_text(playback.year.latest().books()), style: look.muted)
}

fn present(record: Record) {
  (sky, flows) = (record.sky, record.flows)
  look.heading("Now")
  ui.label(" {sky.wind / 10}.{sky.wind % 10} m/s {sky.cloud}% cloud {sky.temperature}°C")
  for customer in Customer.all {
    power = kilowatts(flows.served.get(customer) + flows.early_work.get(customer))
    cut = flows.cut.get(customer)
    if cut > 0 {
      look.figure(customer.title, "CUT BY {max(kilowatts(cut), 1)} kW", look.alarm)
    } else if is_working(record, customer) {
      look.figure("{customer.title} + {job_of(customer).title}", "{power} kW")
    } else {
      look.figure(customer.title, "{power} kW")
    }
  }

  look.figure("Battery", charge_text(record.battery))
  look.figure("Diesel", match record.diesel {
    :off => "off"
    :warming => "warming up"
    :running => "{kilowatts(flows.supply.diesel)} kW"
  })
}

fn year_so_far(logbook: Logbook) {
  totals = logbook.totals
  look.heading("This year")
  look.figure("Fuel used", fuel_text(totals.fuel_milliliters))
  look.figure("Power wasted", energy_text(totals.flows.spilled))
  look.figure("Blackouts", "{logbook.blackouts.size} ({duration_text(totals.dark_steps)})")
  if logbook.blackouts.last() is some(latest) {
    ui.label(" ↳ {latest.cause.title}", style: Style { color: :red })
  }
}

table reason_text(reason: Reason) -> Str {
  :enough     => "No diesel is needed yet."
  :short_now  => "Short of power! Starting the diesel."
  :short_soon => "A gap is coming. Starting the diesel."
  :warming    => "Waiting for the diesel to warm up."
  :covering   => "Running the diesel."
  :stopping   => "All clear. Stopping the diesel."
}

fn is_working(record: Record, customer: Customer) -> Bool {
  record.jobs.due_at(record.jobs.now).plus(record.flows.early_work).get(customer) > 0
}

fn operator_text(record: Record) -> Text {
  waiting = Customer.all.filter(customer => {
    record.jobs.could_do_early(customer) > 0 and not is_working(record, customer)
  })

  said = "Operator: {reason_text(record.reason)}"
  if waiting.is_empty() { return said }
  "{said} Delaying {waiting.map(customer => job_of(customer).title).join(", ")}."
}

fn balance_text(books: Books) -> Text {
  sources = sum_text([(books.supply.total(), "made"), (books.discharged, "discharged")])
  sinks = sum_text([
    (books.used, "used"),
    (books.stored, "stored"),
    (books.lost, "lost"),
    (books.spilled, "spilled"),
  ])
  balance = "Wh: {sources} = {sinks}"

  // Only the charge of batteries that were sent back can make it too long for a row.
  if balance.size > 80 { balance.replace(" + ", "+") } else { balance }
}

// Terms of 0 are left out, so that the balance fits on one row.
fn sum_text(terms: [(Wh, Str)]) -> Text {
  shown = terms.filter(term => term.0 > 0).map(((energy, name)) => "{energy} {name}")
  if shown.is_empty() { "0" } else { shown.join(" + ") }
}
