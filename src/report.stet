// Words each parcel's price or refusal for the clerk, with the working, so that it can be checked
// against the carrier's bill.
import printf { replace_control_chars }
import unicode
import ./bill { Item }
import ./fraction { Fraction }
import ./parcel_file { Row }
import ./phrases { lines_text, money, refusal_text, size_text }
import ./rating { Parcel, Price }
import ./rounding { Rounded }
import ./services { Choice, Service, choose, choose_for_row, is_choice_for, price_at }
import ./totals { Totals, refused_count, tallies_one_more }

// Passes `print` each row's part of the report, and then the summary. Returns how many rows were
// refused.
pub fn write_report<E>(services: [Service], rows: [Row], print: fn([u8]) fails E) -> Int {
  claim if succeeds { result == refused_count(services, rows) }

  // The summary is made once, and covers every row.
  claim if succeeds { summary_text.calls.size == 1 }
  claim before summary_text(_, totals) { totals.tallies(services, rows) }

  var totals = Totals.new(services)
  for at, row in rows {
    // The totals are right for the rows so far.
    invariant totals.tallies(services, rows[..at])

    spec before = totals
    choice = choose_for_row(services, row)
    totals.add(choice)
    proof tallies_one_more(before, totals, services, rows[..at + 1], choice)
    print(row_text(services, row, choice))
  }

  print(summary_text(services, totals))
  totals.refused
}

// A row's heading, and then its price or why it has none.
fn row_text(services: [Service], row: Row, choice: Choice) -> Text {
  // What's shown is the choice that's counted, and that the list goes by.
  proved require is_choice_for(choice, services, row)
  claim before choice_text(_, parcel, shown) {
    row.contents == :parcel(parcel) and shown == choose(services, parcel)
  }

  body = match row.contents {
    :unreadable(reason) => indented_line("REFUSED: {reason}")
    :parcel(parcel) => choice_text(services, parcel, choice)
  }

  heading = replace_control_chars("{row.id} ({lines_text(row)})".trim())
  "{heading}\n{body}\n"
}

fn summary_text(services: [Service], totals: Totals) -> Text {
  var text = ""
  if services.size > 1 {
    for at, tally in totals.by_service {
      name = replace_control_chars(services[at].name)
      text += "{name}: {tally.priced} priced, postage {money(tally.postage)}\n"
    }
  }

  all = totals.all
  text + "{all.priced} priced, {totals.refused} refused. Total postage: {money(all.postage)}\n"
}

// The winner's price, if there is one, and then a line for each other service.
fn choice_text(services: [Service], parcel: Parcel, choice: Choice) -> Text {
  // The service that's named with the price is the winner.
  claim before working(service, _, _, _) {
    choice.winner is some(won) and won < services.size and service.name == services[won].name
  }

  // With no winner, each service's own reason is worded, in order.
  claim before refusal_text(tariff, refused, refusal) {
    at = refusal_text.calls.size
    if choice.winner is none and every outcome in choice.outcomes { outcome is :refused(_) } {
      at < services.size
        and identical(tariff, services[at].tariff)
        and refused == parcel
        and choice.outcomes.get(at) == some(:refused(refusal))
    }
  }

  claim if choice.winner is none and every outcome in choice.outcomes { outcome is :refused(_) } {
    refusal_text.calls.size == services.size
  }

  is_compared = services.size > 1
  var text = ""
  if choice.winner is some(winner) {
    price = price_at(choice.outcomes, winner)
    text = working(services[winner], parcel, price, is_compared) + itemized(price)
  }

  verdict = if choice.winner is none { "REFUSED" } else { "Not" }
  for at, service in services {
    if choice.winner == some(at) { continue }
    text += indented_line(match choice.outcomes[at] {
      :priced(price) => "Or {service.name}: {money(price.bill.total)}"
      :refused(refusal) => {
        reason = refusal_text(service.tariff, parcel, refusal)
        if is_compared { "{verdict} by {service.name}: {reason}" } else { "{verdict}: {reason}" }
      }
    })
  }

  text
}

fn indented_line(line: Str) -> Text { "  {replace_control_chars(line)}\n" }

fn working(service: Service, parcel: Parcel, price: Price, is_compared: Bool) -> Text {
  tariff = service.tariff
  weights = price.weights
  division = "{weights.sides.text()} / {tariff.weight.divisor.text()}"
  var rows = List<List<Text>>()
  if is_compared { rows.push(["Service", service.name]) }
  if tariff.chart is not none {
    rows.push(["Postcode", "{parcel.postcode}, zone {price.zone}"])
  }

  rows.append([
    ["Sides", parcel.sides.text()],
    ["Length + girth", "{size_text(price.size)}, limit {tariff.size.limit.text()}"],
    ["Actual weight", rounded_text(weights.actual)],
    ["Dimensional weight", "{division} = {rounded_text(weights.dimensional)}"],
    ["Billable weight", rounded_text(weights.billable)],
  ])

  indented_table(rows)
}

fn rounded_text(value: Rounded) -> Text {
  // It always ends with the value that was used, and a rounding is never left out.
  claim result.ends_with(value.after.text())
  claim if value.was_raised() { result.starts_with(value.before.text()) }

  if value.was_raised() {
    "{value.before.text()} -> {value.after.text()}"
  } else {
    value.after.text()
  }
}

fn itemized(price: Price) -> Text {
  var lines = price.bill.items.map(item => (item_label(price, item), item.amount.after))
  lines.push(("Total", price.bill.total))
  amounts_table(lines)
}

fn item_label(price: Price, item: Item) -> Text {
  label = match item.reason {
    :base_rate => "Base rate (zone {price.zone}, up to {price.band.up_to.text()})"
    :surcharge(name, none) => name
    :surcharge(name, some(share)) => "{name} ({share.percent.text()}% of {money(share.basis)})"
    :total_rounded(step) => "Rounding up to a multiple of {money(step)}"
  }

  if item.amount.was_raised() { "{label}, rounded from {money(item.amount.before)}" } else { label }
}

// Lines the amounts up on their decimal points.
fn amounts_table(lines: [(Text, Fraction)]) -> Text {
  texts = lines.map(((label, amount)) => (label, money(amount)))
  widest = texts.map(((_, amount)) => amount.find_or_end('.')).max() else 0
  indented_table(texts.map(((label, amount)) => {
    row: List<Text> = [label, " ".repeat(widest - amount.find_or_end('.')) + amount]
    row
  }))
}

fn indented_table(rows: [List<Text>]) -> Text {
  unicode.format_table(rows, []).lines().map(line => "  {line}\n").join("")
}
