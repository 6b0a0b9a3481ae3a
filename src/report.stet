// Words each parcel's price or refusal for the clerk, with the working, so that it can be checked
// against the carrier's bill.
import printf { replace_control_chars }
import unicode
import ./bill { Item }
import ./fraction { Fraction, Ratio, adding_to_either, equal_in_sum }
import ./parcel_file { Row }
import ./phrases { lines_text, money, refusal_text, size_text }
import ./rating { Parcel, Price }
import ./rounding { Rounded }
import ./services { Choice, Service, choose, price_at, quote }

// A number of priced parcels, and what they cost in all.
type Tally { priced: Int = 0, postage: Fraction = Fraction.whole(0) }

fn Tally.add(edit self, postage: Fraction) {
  claim @adds_to(old self, postage)

  @priced += 1
  @postage = @postage.plus(postage)
}

// The tally of the rows so far, and of those that each service has won.
pub type Report { all: Tally = Tally {}, pub readonly refused: Int = 0, by_service: List<Tally> }
  // The services' counts and postage add up to the last line's.
  claim @all.priced == @by_service.sum(tally => tally.priced)
  claim @all.postage.value().equals(postage_of(@by_service))

spec fn postage_of(tallies: [Tally]) -> Ratio {
  claim result.bottom > 0
  claim if every tally in tallies { tally.postage.value().top == 0 } { result.top == 0 }

  last = tallies.last() else return Ratio { top: 0, bottom: 1 }
  last.postage.value().plus(postage_of(tallies[..tallies.size - 1]))
}

// What's added to one of the tallies is added to their sum.
proof fn sum_grows_alike(before: [Tally], after: [Tally], at: Int, postage: Fraction) {
  require 0 <= at < before.size, after == before.with_item_at(at, after.get(at) else before[at])
  require after[at].adds_to(before[at], postage)
  claim postage_of(after).equals(postage.value().plus(postage_of(before)))

  last = before.size - 1
  if at < last {
    sum_grows_alike(before[..last], after[..last], at, postage)
    adding_to_either(
      after[last].postage.value(),
      postage_of(before[..last]),
      postage_of(after[..last]),
      postage.value(),
    )
  } else {
    adding_to_either(
      postage_of(before[..last]),
      before[last].postage.value(),
      after[last].postage.value(),
      postage.value(),
    )
  }
}

pub fn Report.new(services: [Service]) -> Report {
  claim result.tallies(services, [])

  Report { by_service: List.filled(services.size, Tally {}) }
}

// What the row's parcel costs, or none if it gets no price. Given `winner`, it's also none unless
// the parcel goes by the service at that position.
pub spec fn postage_for(services: [Service], row: Row, winner: Int?) -> Fraction? {
  :parcel(parcel) = row.contents else return none
  choice = choose(services, parcel)
  won = try choice.winner
  if winner is some(at) and at != won { none } else { quote(choice.outcomes, won) }
}

spec fn grand_total(services: [Service], rows: [Row], winner: Int?) -> Ratio {
  claim result.bottom > 0

  last = rows.last() else return Ratio { top: 0, bottom: 1 }
  earlier = grand_total(services, rows[..rows.size - 1], winner)
  postage = postage_for(services, last, winner) else return earlier
  postage.value().plus(earlier)
}

pub spec fn refused_count(services: [Service], rows: [Row]) -> Int {
  rows.count(row => postage_for(services, row, none) is none)
}

spec fn Tally.covers(self, services: [Service], rows: [Row], winner: Int?) -> Bool {
  @priced == rows.count(row => postage_for(services, row, winner) is not none)
    and @postage.value().equals(grand_total(services, rows, winner))
}

// Whether each of the rows is counted once, and the total is the sum of their prices, and each
// service has just the parcels that go by it.
pub spec fn Report.tallies(self, services: [Service], rows: [Row]) -> Bool {
  @refused == refused_count(services, rows)
    and @all.priced + @refused == rows.size
    and @all.covers(services, rows, none)
    and @by_service.size == services.size
    and every at, tally in @by_service { tally.covers(services, rows, at) }
}

// A price adds to the tally, and a refusal adds nothing.
spec fn Tally.adds_to(self, before: Tally, postage: Fraction?) -> Bool {
  amount = postage else return self == before
  @priced == before.priced + 1
    and @postage.value().equals(amount.value().plus(before.postage.value()))
}

spec fn Report.adds_to(self, before: Report, services: [Service], row: Row) -> Bool {
  @refused == before.refused + (if postage_for(services, row, none) is none { 1 } else { 0 })
    and @all.adds_to(before.all, postage_for(services, row, none))
    and @by_service.size == before.by_service.size
    and every at, tally in @by_service {
      tally.adds_to(before.by_service[at], postage_for(services, row, at))
    }
}

// Counting one more row keeps the tally right.
proof fn tallies_one_more(before: Report, after: Report, services: [Service], rows: [Row]) {
  require rows.size > 0, before.tallies(services, rows[..rows.size - 1])
  require after.adds_to(before, services, rows[rows.size - 1])
  claim after.tallies(services, rows)

  covers_one_more(before.all, after.all, services, rows, none)

  // Each service's tally stays right for the same reason as the last line's.
  prove every at, tally in after.by_service { tally.covers(services, rows, at) } by {
    covers_one_more(before.by_service[at], tally, services, rows, at)
  }
}

proof fn covers_one_more(
  before: Tally,
  after: Tally,
  services: [Service],
  rows: [Row],
  winner: Int?,
) {
  require rows.size > 0, before.covers(services, rows[..rows.size - 1], winner)
  require after.adds_to(before, postage_for(services, rows[rows.size - 1], winner))
  claim after.covers(services, rows, winner)

  if postage_for(services, rows[rows.size - 1], winner) is some(postage) {
    earlier = grand_total(services, rows[..rows.size - 1], winner)
    equal_in_sum(after.postage.value(), postage.value(), before.postage.value(), earlier)
  }
}

// Passes `print` each row's part of the report, and then the summary.
pub fn write_report<E>(services: [Service], rows: [Row], print: fn([u8]) fails E) -> Report {
  claim if succeeds { result.tallies(services, rows) }

  // The summary is made once, and covers every row.
  claim if succeeds { Report.summary.calls.size == 1 }
  claim before Report.summary(tally, _) { tally.tallies(services, rows) }

  var report = Report.new(services)
  for at, row in rows {
    // The tally is right for the rows so far.
    invariant report.tallies(services, rows[..at])

    spec before = report
    print(report.add(services, row))
    proof tallies_one_more(before, report, services, rows[..at + 1])
  }

  print(report.summary(services))
  report
}

// Rates a row, counts it and returns its part of the report.
fn Report.add(edit self, services: [Service], row: Row) -> Text {
  // Each row is counted once, as priced or as refused.
  claim @all.priced + @refused == old @all.priced + old @refused + 1
  claim @adds_to(old self, services, row)

  // What's shown is the choice that's counted, and that the list goes by.
  claim before choice_text(_, parcel, choice) {
    row.contents == :parcel(parcel) and choice == choose(services, parcel)
  }

  body = match row.contents {
    :unreadable(reason) => {
      @refused += 1
      indented_line("REFUSED: {reason}")
    }
    :parcel(parcel) => {
      choice = choose(services, parcel)
      if choice.winner is some(winner) {
        @count_priced(winner, price_at(choice.outcomes, winner).bill.total)
      } else {
        @refused += 1
      }

      choice_text(services, parcel, choice)
    }
  }

  heading = replace_control_chars("{row.id} ({lines_text(row)})".trim())
  "{heading}\n{body}\n"
}

fn Report.count_priced(edit self, winner: Size, postage: Fraction) {
  spec before = self
  @all.add(postage)
  @by_service[winner].add(postage)
  proof sum_grows_alike(before.by_service, @by_service, winner, postage)
  proof equal_in_sum(
    @all.postage.value(),
    postage.value(),
    before.all.postage.value(),
    postage_of(before.by_service),
  )
}

// The winner's price, if there is one, and then a line for each other service.
fn choice_text(services: [Service], parcel: Parcel, choice: Choice) -> Text {
  // The service that's named with the price is the winner.
  claim before working(service, _, _, _) {
    choice.winner is some(won) and won < services.size and service.name == services[won].name
  }

  // With no winner, each service's own reason is worded, in order.
  claim before refusal_text(tariff, refused, refusal) {
    at = refusal_text.calls.size
    if choice.winner is none and every outcome in choice.outcomes { outcome is :refused(_) } {
      at < services.size
        and identical(tariff, services[at].tariff)
        and refused == parcel
        and choice.outcomes.get(at) == some(:refused(refusal))
    }
  }

  claim if choice.winner is none and every outcome in choice.outcomes { outcome is :refused(_) } {
    refusal_text.calls.size == services.size
  }

  is_compared = services.size > 1
  var text = ""
  if choice.winner is some(winner) {
    price = price_at(choice.outcomes, winner)
    text = working(services[winner], parcel, price, is_compared) + itemized(price)
  }

  verdict = if choice.winner is none { "REFUSED" } else { "Not" }
  for at, service in services {
    if choice.winner == some(at) { continue }
    text += indented_line(match choice.outcomes[at] {
      :priced(price) => "Or {service.name}: {money(price.bill.total)}"
      :refused(refusal) => {
        reason = refusal_text(service.tariff, parcel, refusal)
        if is_compared { "{verdict} by {service.name}: {reason}" } else { "{verdict}: {reason}" }
      }
    })
  }

  text
}

fn indented_line(line: Str) -> Text { "  {replace_control_chars(line)}\n" }

fn Report.summary(self, services: [Service]) -> Text {
  var text = ""
  if services.size > 1 {
    for at, tally in @by_service {
      name = replace_control_chars(services[at].name)
      text += "{name}: {tally.priced} priced, postage {money(tally.postage)}\n"
    }
  }

  text + "{@all.priced} priced, {@refused} refused. Total postage: {money(@all.postage)}\n"
}

fn working(service: Service, parcel: Parcel, price: Price, is_compared: Bool) -> Text {
  tariff = service.tariff
  weights = price.weights
  division = "{weights.sides.text()} / {tariff.weight.divisor.text()}"
  var rows = List<List<Text>>()
  if is_compared { rows.push(["Service", service.name]) }
  if tariff.chart is not none {
    rows.push(["Postcode", "{parcel.postcode}, zone {price.zone}"])
  }

  rows.append([
    ["Sides", parcel.sides.text()],
    ["Length + girth", "{size_text(price.size)}, limit {tariff.size.limit.text()}"],
    ["Actual weight", rounded_text(weights.actual)],
    ["Dimensional weight", "{division} = {rounded_text(weights.dimensional)}"],
    ["Billable weight", rounded_text(weights.billable)],
  ])

  indented_table(rows)
}

fn rounded_text(value: Rounded) -> Text {
  // It always ends with the value that was used, and a rounding is never left out.
  claim result.ends_with(value.after.text())
  claim if value.was_raised() { result.starts_with(value.before.text()) }

  if value.was_raised() {
    "{value.before.text()} -> {value.after.text()}"
  } else {
    value.after.text()
  }
}

fn itemized(price: Price) -> Text {
  var lines = price.bill.items.map(item => (item_label(price, item), item.amount.after))
  lines.push(("Total", price.bill.total))
  amounts_table(lines)
}

fn item_label(price: Price, item: Item) -> Text {
  label = match item.reason {
    :base_rate => "Base rate (zone {price.zone}, up to {price.band.up_to.text()})"
    :surcharge(name, none) => name
    :surcharge(name, some(share)) => "{name} ({share.percent.text()}% of {money(share.basis)})"
    :total_rounded(step) => "Rounding up to a multiple of {money(step)}"
  }

  if item.amount.was_raised() { "{label}, rounded from {money(item.amount.before)}" } else { label }
}

// Lines the amounts up on their decimal points.
fn amounts_table(lines: [(Text, Fraction)]) -> Text {
  texts = lines.map(((label, amount)) => (label, money(amount)))
  widest = texts.map(((_, amount)) => amount.find_or_end('.')).max() else 0
  indented_table(texts.map(((label, amount)) => {
    row: List<Text> = [label, " ".repeat(widest - amount.find_or_end('.')) + amount]
    row
  }))
}

fn indented_table(rows: [List<Text>]) -> Text {
  unicode.format_table(rows, []).lines().map(line => "  {line}\n").join("")
}
