// The yearly report. While the year is running, it covers the part that's gone.
import extra/term_ui as ui
import extra/tui { Color, Frame, Style }
import ./amounts { energy_text, fuel_text, nearest, percent }
import ./blackouts { Blackout, Cause }
import ./books { Books }
import ./calendar { Month, duration_text, steps_per_day }
import ./chart { Column, Layer, scale_width }
import ./customers { Customer }
import ./logbook { Logbook, totals_of }
import ./look
import ./units { Wh }

const figures_width = 49

pub fn show(logbook: Logbook) {
  ui.row(height: :fill, gap: 1, () => {
    ui.column(width: :fixed(figures_width), gap: 1, () => {
      ui.column(() => headlines(logbook))
      ui.column(() => causes(logbook.blackouts))
      ui.column(() => customers(logbook))
      ui.column(() => balance(logbook.totals.books()))
    })

    ui.column(width: :fill, () => months(logbook))
  })
}

fn headlines(logbook: Logbook) {
  (totals, supply) = (logbook.totals, logbook.totals.flows.supply)
  wasted_share = percent(totals.flows.spilled, supply.total())
  look.heading(
    headline(
      "Fuel used",
      fuel_text(totals.fuel_milliliters),
      "diesel on {duration_text(totals.diesel_steps)}",
    )
  )
  look.heading(
    headline("Power wasted", energy_text(totals.flows.spilled), "{wasted_share}% of what was made")
  )
  look.heading(
    headline("Blackouts", "{logbook.blackouts.size}", "lasting {duration_text(totals.dark_steps)}")
  )
}

fn headline(name: Str, value: Str, remark: Str) -> Text {
  "{name.pad_end(12)}{value.pad_start(12)}  {remark}"
}

fn table_row(name: Str, count: Str, time: Str, energy: Str) -> Text {
  "{name.pad_end(24)}{count.pad_start(4)}{time.pad_start(11)}{energy.pad_start(10)}"
}

fn blackouts_row(name: Str, blackouts: [Blackout], steps: Size, cut: Wh) {
  ui.label(
    table_row(name, "{blackouts.size}", duration_text(steps), energy_text(cut)),
    style: if blackouts.is_empty() { look.muted } else { Style {} },
  )
}

fn causes(blackouts: [Blackout]) {
  ui.label(table_row("Blackouts by cause", "", "Time", "Cut"), style: look.strong)
  for cause in Cause.all {
    caused = blackouts.filter(blackout => blackout.cause == cause)
    steps = caused.sum(blackout => blackout.steps())
    blackouts_row(
      "{cause.letter} {cause.title}",
      caused,
      steps,
      caused.sum(blackout => blackout.cut.total()),
    )
  }
}

fn customers(logbook: Logbook) {
  ui.label("Blackouts by customer", style: look.strong)
  for customer in Customer.all {
    suffered = logbook.blackouts.filter(blackout => blackout.cut.get(customer) > 0)
    steps = logbook.records.count(record => record.flows.cut.get(customer) > 0)
    blackouts_row("  {customer.title}", suffered, steps, logbook.totals.flows.cut.get(customer))
  }
}

// Each side is added up by itself, so that students can see them agree.
fn balance(books: Books) {
  sources = [
    ("Wind", books.supply.wind),
    ("Sun", books.supply.sun),
    ("Diesel", books.supply.diesel),
    ("Battery", books.discharged),
  ]
  sinks = [
    ("Used", books.used),
    ("Stored", books.stored),
    ("Lost", books.lost),
    ("Spilled", books.spilled),
  ]
  ui.label(
    balance_row(("Wh in", sources.sum(entry => entry.1)), ("Wh out", sinks.sum(entry => entry.1))),
    style: look.strong,
  )
  for at, source in sources { ui.label(balance_row(source, sinks[at])) }
}

fn balance_row(source: (Str, Wh), sink: (Str, Wh)) -> Text {
  [source, sink]
    .map(((name, energy)) => "{name.pad_end(8)}{energy.with_commas().pad_start(15)}")
    .join("   ")
}

fn months(logbook: Logbook) {
  records = logbook.records[..]
  totals = Month.all.map(month => {
    end = month.first_step() + month.days * steps_per_day
    totals_of(records[min(month.first_step(), records.size)..min(end, records.size)])
  })

  month_graph(
    "Fuel used, L",
    look.diesel,
    totals.map(month => nearest(month.fuel_milliliters, 1000)),
  )
  month_graph(
    "Power wasted, kWh",
    look.wasted,
    totals.map(month => nearest(month.flows.spilled, 1000)),
  )
  month_graph(
    "Power cut, kWh",
    look.cut,
    totals.map(month => nearest(month.flows.cut.total(), 1000)),
  )
}

fn month_graph(title: Str, color: Color, values: [Size]) {
  ui.label(title, style: look.strong)
  ui.canvas((edit frame) => {
    // All but one cell of a month's width is its bar.
    bar = month_width(frame) - 1
    chart.draw(
      edit frame,
      values.flat_map(
        value => List.filled(bar, Column { layers: [Layer { value, color }] }) + [Column {}]
      ),
      10,
    )
  })

  ui.canvas(height: :fixed(1), (edit frame) => {
    width = month_width(frame)
    for at, month in Month.all {
      frame.put(
        scale_width + at * width,
        0,
        month.title.first_bytes(if width > 3 { 3 } else { 1 }),
        look.muted,
      )
    }
  })
}

fn month_width(frame: Frame) -> Size { max((frame.columns - scale_width) / 12, 2) }
