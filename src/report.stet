// Words each parcel's price or refusal for the clerk, with the working, so that it can be checked
// against the carrier's bill.
import printf { replace_control_chars }
import unicode
import ./bill { Item }
import ./fraction { Fraction }
import ./parcel_file { Row }
import ./rating { Measurement, Parcel, Price, Refusal, rate }
import ./rounding { Rounded }
import ./tariff { Tariff }

// The tally of the rows so far.
pub type Report {
  priced: Int = 0,
  pub readonly refused: Int = 0,
  total: Fraction = Fraction.whole(0),
}

pub fn Report.new() -> Report { Report {} }

// Rates a row, counts it and returns its part of the report.
pub fn Report.add(edit self, tariff: Tariff, row: Row) -> Text {
  // Each row is counted once, as priced or as refused.
  claim @priced + @refused == old @priced + old @refused + 1

  body = match row.contents {
    :unreadable(reason) => @refuse(reason)
    :parcel(parcel) => match rate(tariff, parcel) {
      :refused(refusal) => @refuse(refusal_text(tariff, parcel, refusal))
      :priced(price) => {
        @priced += 1
        @total = @total.plus(price.bill.total)
        working(tariff, parcel, price) + itemized(parcel, price)
      }
    }
  }

  heading = replace_control_chars("{row.id} (line {row.line})".trim())
  "{heading}\n{body}\n"
}

fn Report.refuse(edit self, reason: Str) -> Text {
  @refused += 1
  "  REFUSED: {replace_control_chars(reason)}\n"
}

pub fn Report.summary(self) -> Text {
  "{@priced} priced, {@refused} refused. Total postage: {money(@total)}\n"
}

fn refusal_text(tariff: Tariff, parcel: Parcel, refusal: Refusal) -> Text {
  match refusal {
    :too_big(size) =>
      "too big: length + girth is {size_text(size)}, over the limit of {tariff.size.limit.text()}"
    :unknown_mark(mark) => "the tariff has no surcharge for the mark \"{mark}\""
    :unknown_zone => "the tariff has no zone {parcel.zone}"
    :too_heavy(billable) =>
      "too heavy: the tariff has no rate for a billable weight of {billable.text()}"
  }
}

fn size_text(size: Measurement) -> Text { "{size.length_plus_girth.text()} ({size.sides.text()})" }

fn working(tariff: Tariff, parcel: Parcel, price: Price) -> Text {
  weights = price.weights
  division = "{weights.sides.text()} / {tariff.weight.divisor.text()}"
  indented_table([
    ["Sides", parcel.sides.text()],
    ["Length + girth", "{size_text(price.size)}, limit {tariff.size.limit.text()}"],
    ["Actual weight", rounded_text(weights.actual)],
    ["Dimensional weight", "{division} = {rounded_text(weights.dimensional)}"],
    ["Billable weight", rounded_text(weights.billable)],
  ])
}

fn rounded_text(value: Rounded) -> Text {
  // It always ends with the value that was used, and a rounding is never left out.
  claim result.ends_with(value.after.text())
  claim if value.was_raised() { result.starts_with(value.before.text()) }

  if value.was_raised() {
    "{value.before.text()} -> {value.after.text()}"
  } else {
    value.after.text()
  }
}

fn itemized(parcel: Parcel, price: Price) -> Text {
  var lines = price.bill.items.map(item => (item_label(parcel, price, item), item.amount.after))
  lines.push(("Total", price.bill.total))
  amounts_table(lines)
}

fn item_label(parcel: Parcel, price: Price, item: Item) -> Text {
  label = match item.reason {
    :base_rate => "Base rate (zone {parcel.zone}, up to {price.band.up_to.text()})"
    :surcharge(name, none) => name
    :surcharge(name, some(share)) => "{name} ({share.percent.text()}% of {money(share.basis)})"
    :total_rounded(step) => "Rounding up to a multiple of {money(step)}"
  }

  if item.amount.was_raised() { "{label}, rounded from {money(item.amount.before)}" } else { label }
}

// Lines the amounts up on their decimal points.
fn amounts_table(lines: [(Text, Fraction)]) -> Text {
  texts = lines.map(((label, amount)) => (label, money(amount)))
  widest = texts.map(((_, amount)) => amount.find_or_end('.')).max() else 0
  indented_table(texts.map(((label, amount)) => {
    row: List<Text> = [label, " ".repeat(widest - amount.find_or_end('.')) + amount]
    row
  }))
}

fn indented_table(rows: [List<Text>]) -> Text {
  unicode.format_table(rows, []).lines().map(line => "  {line}\n").join("")
}

// Any fraction of a cent is shown, since only the tariff may round it away.
fn money(amount: Fraction) -> Text { amount.text(min_places: 2) }
