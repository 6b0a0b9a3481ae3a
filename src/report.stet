// Words each parcel's price or refusal for the clerk, with the working, so that it can be checked
// against the carrier's bill.
import printf { replace_control_chars }
import unicode
import ./bill { Item }
import ./fraction { Fraction, Ratio, equal_in_sum }
import ./parcel_file { Row }
import ./rating { Measurement, Parcel, Price, Refusal, rate }
import ./rounding { Rounded }
import ./tariff { Tariff }

// The tally of the rows so far.
pub type Report {
  priced: Int = 0,
  pub readonly refused: Int = 0,
  total: Fraction = Fraction.whole(0),
}

pub fn Report.new() -> Report {
  claim every tariff: Tariff { result.tallies(tariff, []) }

  Report {}
}

// What the row's parcel costs, or none if it gets no price.
spec fn postage_for(tariff: Tariff, row: Row) -> Fraction? {
  :parcel(parcel) = row.contents else return none
  if rate(tariff, parcel) is :priced(price) { price.bill.total } else { none }
}

spec fn grand_total(tariff: Tariff, rows: [Row]) -> Ratio {
  claim result.bottom > 0

  last = rows.last() else return Ratio { top: 0, bottom: 1 }
  earlier = grand_total(tariff, rows[..rows.size - 1])
  if postage_for(tariff, last) is some(postage) { postage.value().plus(earlier) } else { earlier }
}

pub spec fn refused_count(tariff: Tariff, rows: [Row]) -> Int {
  rows.count(row => postage_for(tariff, row) is none)
}

// Whether each of the rows is counted once, and the total is the sum of their prices.
pub spec fn Report.tallies(self, tariff: Tariff, rows: [Row]) -> Bool {
  @refused == refused_count(tariff, rows)
    and @priced + @refused == rows.size
    and @total.value().equals(grand_total(tariff, rows))
}

// Counting one more row keeps the tally right.
proof fn tallies_one_more(before: Report, after: Report, tariff: Tariff, rows: [Row]) {
  require rows.size > 0, before.tallies(tariff, rows[..rows.size - 1])
  require after.adds_to(before, postage_for(tariff, rows[rows.size - 1]))
  claim after.tallies(tariff, rows)

  if postage_for(tariff, rows[rows.size - 1]) is some(postage) {
    earlier = grand_total(tariff, rows[..rows.size - 1])
    equal_in_sum(after.total.value(), postage.value(), before.total.value(), earlier)
  }
}

// A price adds to the total, and a refusal adds nothing.
spec fn Report.adds_to(self, before: Report, postage: Fraction?) -> Bool {
  amount = postage
    else return @refused == before.refused + 1
      and @priced == before.priced
      and @total == before.total

  @priced == before.priced + 1
    and @refused == before.refused
    and @total.value().equals(amount.value().plus(before.total.value()))
}

// Passes `print` each row's part of the report, and then the summary.
pub fn write_report<E>(tariff: Tariff, rows: [Row], print: fn([u8]) fails E) -> Report {
  claim if succeeds { result.tallies(tariff, rows) }

  // The summary is made once, and covers every row.
  claim if succeeds { Report.summary.calls.size == 1 }
  claim before Report.summary(tally) { tally.tallies(tariff, rows) }

  var report = Report.new()
  for at, row in rows {
    // The tally is right for the rows so far.
    invariant report.tallies(tariff, rows[..at])

    spec before = report
    print(report.add(tariff, row))
    proof tallies_one_more(before, report, tariff, rows[..at + 1])
  }

  print(report.summary())
  report
}

// Rates a row, counts it and returns its part of the report.
fn Report.add(edit self, tariff: Tariff, row: Row) -> Text {
  // Each row is counted once, as priced or as refused.
  claim @priced + @refused == old @priced + old @refused + 1
  claim @adds_to(old self, postage_for(tariff, row))

  body = match row.contents {
    :unreadable(reason) => @refuse(reason)
    :parcel(parcel) => match rate(tariff, parcel) {
      :refused(refusal) => @refuse(refusal_text(tariff, parcel, refusal))
      :priced(price) => {
        @priced += 1
        @total = @total.plus(price.bill.total)
        working(tariff, parcel, price) + itemized(price)
      }
    }
  }

  heading = replace_control_chars("{row.id} ({lines_text(row)})".trim())
  "{heading}\n{body}\n"
}

// Stray quotes can join rows, and the last line is the clerk's only sign of that.
fn lines_text(row: Row) -> Text {
  if row.last_line == row.line { "line {row.line}" } else { "lines {row.line}-{row.last_line}" }
}

fn Report.refuse(edit self, reason: Str) -> Text {
  @refused += 1
  "  REFUSED: {replace_control_chars(reason)}\n"
}

fn Report.summary(self) -> Text {
  "{@priced} priced, {@refused} refused. Total postage: {money(@total)}\n"
}

fn refusal_text(tariff: Tariff, parcel: Parcel, refusal: Refusal) -> Text {
  match refusal {
    :blank_zone => "the zone is blank"
    :too_big(size) =>
      "too big: length + girth is {size_text(size)}, over the limit of {tariff.size.limit.text()}"
    :unknown_mark(mark) => "the tariff has no surcharge for the mark \"{mark}\""
    :unknown_postcode => "the tariff has no zone for the postcode \"{parcel.postcode}\""
    :unknown_zone(zone) => "the tariff has no zone {zone}"
    :too_heavy(billable) =>
      "too heavy: the tariff has no rate for a billable weight of {billable.text()}"
  }
}

fn size_text(size: Measurement) -> Text { "{size.length_plus_girth.text()} ({size.sides.text()})" }

fn working(tariff: Tariff, parcel: Parcel, price: Price) -> Text {
  weights = price.weights
  division = "{weights.sides.text()} / {tariff.weight.divisor.text()}"
  var rows = List<List<Text>>()
  if tariff.chart is not none {
    rows.push(["Postcode", "{parcel.postcode}, zone {price.zone}"])
  }

  rows.append([
    ["Sides", parcel.sides.text()],
    ["Length + girth", "{size_text(price.size)}, limit {tariff.size.limit.text()}"],
    ["Actual weight", rounded_text(weights.actual)],
    ["Dimensional weight", "{division} = {rounded_text(weights.dimensional)}"],
    ["Billable weight", rounded_text(weights.billable)],
  ])

  indented_table(rows)
}

fn rounded_text(value: Rounded) -> Text {
  // It always ends with the value that was used, and a rounding is never left out.
  claim result.ends_with(value.after.text())
  claim if value.was_raised() { result.starts_with(value.before.text()) }

  if value.was_raised() {
    "{value.before.text()} -> {value.after.text()}"
  } else {
    value.after.text()
  }
}

fn itemized(price: Price) -> Text {
  var lines = price.bill.items.map(item => (item_label(price, item), item.amount.after))
  lines.push(("Total", price.bill.total))
  amounts_table(lines)
}

fn item_label(price: Price, item: Item) -> Text {
  label = match item.reason {
    :base_rate => "Base rate (zone {price.zone}, up to {price.band.up_to.text()})"
    :surcharge(name, none) => name
    :surcharge(name, some(share)) => "{name} ({share.percent.text()}% of {money(share.basis)})"
    :total_rounded(step) => "Rounding up to a multiple of {money(step)}"
  }

  if item.amount.was_raised() { "{label}, rounded from {money(item.amount.before)}" } else { label }
}

// Lines the amounts up on their decimal points.
fn amounts_table(lines: [(Text, Fraction)]) -> Text {
  texts = lines.map(((label, amount)) => (label, money(amount)))
  widest = texts.map(((_, amount)) => amount.find_or_end('.')).max() else 0
  indented_table(texts.map(((label, amount)) => {
    row: List<Text> = [label, " ".repeat(widest - amount.find_or_end('.')) + amount]
    row
  }))
}

fn indented_table(rows: [List<Text>]) -> Text {
  unicode.format_table(rows, []).lines().map(line => "  {line}\n").join("")
}

// Any fraction of a cent is shown, since only the tariff may round it away.
fn money(amount: Fraction) -> Text { amount.text(min_places: 2) }
