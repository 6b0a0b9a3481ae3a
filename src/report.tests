// Compares the program, from the text of its files to every word of the report and the list, with
// a model that's written from the spec in whole numbers. It calls none of the program's code.
import ./parcel_file { read_parcels }
import ./price_list { write_list }
import ./services { needs_of }
import ./tariff_file { read_tariff }

type Tenths = Int where 1 <= it <= 300
type Step = Int where 1 <= it <= 25  // in tenths, or in cents for money
type Steps = List<Step> where it.size <= 3
type Percent = Int where 0 <= it <= 40
type Divisor = Int where 100 <= it <= 200
type Slack = Int where -2 <= it <= 20

// Every tariff knows `home`, but it knows the others only if a generated condition has them.
type Mark = home | signed | island
type Marks = List<Mark> where it.size <= 2

type Test = marked(Mark) | near | far | long | large | heavy | billed_heavy
type AllOf = List<Test> where 1 <= it.size <= 3
type When = List<AllOf> where it.size <= 3  // any of these, or always if there are none

type Line =
  | flat(cents: Step, When, Steps)
  | of_base(Percent, When, Steps)
  | of_total(Percent, When, Steps)
  | round_total(Step)

type Lines = List<Line> where it.size <= 5

type Breaks = Int where 0 <= it <= 3

data Shipment {
  sides: [Tenths; 3],
  weight: Tenths,
  is_far: Bool,
  marks: Marks,
  note_breaks: Breaks,
}

// A row of the parcel file.
type Entry =
  | plain(Shipment)
  | unmarked(Shipment)
  | to_moon(Shipment)
  | unweighed(Shipment)
  | unzoned(Shipment)
  | empty
  | header

type Entries = List<Entry> where it.size <= 5

data Rules {
  first_side_steps: Steps,
  later_side_steps: Steps,
  is_limit_first: Bool,  // or else the divisor comes between the two sets of side steps
  slack: Slack,          // how far the limit is above the largest parcel, so that it's often close
  divisor: Divisor,
  actual_steps: Steps,
  dimensional_steps: Steps,
  billable_steps: Steps,
  base_steps: Steps,
  lines: Lines,
  has_chart: Bool,
}

type Rivals = List<Rules> where it.size <= 2

// A service, with its size limit in tenths.
data Offer { name: Text, rules: Rules, limit: Int }

// Each row has a weight, and then its rates in cents for the near zone and the far one.
const rate_table: [(Int, Int, Int)] = [
  (1, 501, 707),
  (2, 613, 859),
  (5, 850, 1100),
  (15, 1299, 1777),
  (60, 3000, 4525),
]

// Money is counted in units that leave five percentages of a cent whole.
const cent = 10_000_000_000

fn decimal(units: Int, places: Int) -> Text {
  "{units / 10.pow(places)}.{(units % 10.pow(places)).zero_pad(places)}"
}

fn raised(value: Int, steps: [Step], scale: Int = 1) -> Int {
  var current = value
  for step in steps {
    past_step = current % (step * scale)
    if past_step > 0 { current += step * scale - past_step }
  }

  current
}

fn rounded_sides(rules: Rules, shipment: Shipment, sees_all_steps: Bool) -> List<Int> {
  steps = if sees_all_steps {
    rules.first_side_steps + rules.later_side_steps
  } else {
    rules.first_side_steps
  }

  shipment.sides.map(side => raised(side, steps))
}

fn size_of(rules: Rules, shipment: Shipment, sees_all_steps: Bool) -> Int {
  sides = rounded_sides(rules, shipment, sees_all_steps).sorted()
  sides[2] + 2 * (sides[0] + sides[1])
}

// Writes a quotient by long division. Any of the model's that end do so within 20 places.
fn written(top: Int, bottom: Int, min_places: Int = 0) -> Text {
  var places = "", rest = top % bottom
  while (rest > 0 or places.size < min_places) and places.size < 20 {
    places += "{rest * 10 / bottom}"
    rest = rest * 10 % bottom
  }

  if rest > 0 { return "{top / bottom}.{places[..4]}..." }
  if places.is_empty() { "{top / bottom}" } else { "{top / bottom}.{places}" }
}

fn dollars(amount: Int) -> Text { written(amount, 100 * cent, min_places: 2) }

fn box_text(sides: [Int]) -> Text { sides.map(side => written(side, 10)).join(" x ") }

fn change_text(before: Int, after: Int, unit: Int) -> Text {
  if before == after {
    written(after, unit)
  } else {
    "{written(before, unit)} -> {written(after, unit)}"
  }
}

fn item_text(label: Str, before: Int, after: Int) -> Text {
  note = if before == after { "" } else { ", rounded from {dollars(before)}" }
  "{label}{note} {dollars(after)}"
}

fn has_case(rules: Rules, is_wanted: fn([Test]) -> Bool) -> Bool {
  rules.lines.any(line => match line {
    :flat(_, when, _) | :of_base(_, when, _) | :of_total(_, when, _) =>
      when.any(tests => is_wanted(tests))
    :round_total(_) => false
  })
}

fn knows(rules: Rules, mark: Mark) -> Bool {
  mark == :home or has_case(rules, tests => tests.has(:marked(mark)))
}

// A parcel's lines in the report and its total, or else just the reason why it has none.
data Expected { lines: List<Text>, total: Int? = none }

fn refusal(reason: Str) -> Expected { Expected { lines: [reason] } }

fn model_parcel(rules: Rules, limit: Int, shipment: Shipment, entry: Entry) -> Expected {
  if entry is :unzoned(_) and not rules.has_chart { return refusal("the zone is blank") }
  size = size_of(rules, shipment, not rules.is_limit_first)
  measured =
    "{written(size, 10)} ({box_text(rounded_sides(rules, shipment, not rules.is_limit_first))})"
  if size > limit {
    return refusal("too big: length + girth is {measured}, over the limit of {written(limit, 10)}")
  }

  if shipment.marks.first_where(mark => not knows(rules, mark)) is some(mark) {
    return refusal("the tariff has no surcharge for the mark \"{mark.name}\"")
  }

  zone = entry.zone()
  if zone == "MOON" {
    place = if rules.has_chart { "for the postcode \"{entry.postcode()}\"" } else { "MOON" }
    return refusal("the tariff has no zone {place}")
  }

  // Weights are counted in units that leave a volume over the divisor whole.
  tenth = 100 * rules.divisor
  whole = 10 * tenth
  sides = rounded_sides(rules, shipment, rules.is_limit_first)
  volume = sides[0] * sides[1] * sides[2]
  actual = raised(shipment.weight * tenth, rules.actual_steps, tenth)
  dimensional = raised(volume, rules.dimensional_steps, tenth)
  billable = raised(max(actual, dimensional), rules.billable_steps, tenth)
  (up_to, near, far) = rate_table.first_where(row => billable <= row.0 * whole) else {
    weight = written(billable, whole)
    return refusal("too heavy: the tariff has no rate for a billable weight of {weight}")
  }

  listed = (if shipment.is_far { far } else { near }) * cent
  base = raised(listed, rules.base_steps, cent)
  division = "{box_text(sides)} / {rules.divisor}"
  var lines: List<Text> = [
    "Sides {box_text(shipment.sides.map(side => Int(side)))}",
    "Length + girth {measured}, limit {written(limit, 10)}",
    "Actual weight {change_text(shipment.weight * tenth, actual, whole)}",
    "Dimensional weight {division} = {change_text(volume, dimensional, whole)}",
    "Billable weight {change_text(max(actual, dimensional), billable, whole)}",
    item_text("Base rate (zone {zone}, up to {up_to})", listed, base),
  ]

  if rules.has_chart { lines.insert(0, "Postcode {entry.postcode()}, zone {zone}") }
  var total = base
  for at, line in rules.lines {
    (amount, share, when, steps) = match line {
      :flat(cents, when, steps) => (cents * cent, Text(""), when, steps)
      :of_base(percent, when, steps) =>
        (base * percent / 100, " ({percent}% of {dollars(base)})", when, steps)
      :of_total(percent, when, steps) =>
        (total * percent / 100, " ({percent}% of {dollars(total)})", when, steps)
      :round_total(step) => {
        added = raised(total, [step], cent) - total
        lines.push("Rounding up to a multiple of {dollars(step * cent)} {dollars(added)}")
        total += added
        continue
      }
    }

    applies = when.is_empty() or when.any(tests => tests.all(test => match test {
      :marked(mark) => shipment.marks.has(mark)
      :near => not shipment.is_far
      :far => shipment.is_far
      :long => rounded_sides(rules, shipment, sees_all_steps: true).any(side => side > 100)
      :large => size_of(rules, shipment, sees_all_steps: true) > 300
      :heavy => actual > 30 * tenth
      :billed_heavy => billable > 30 * tenth
    }))

    if applies {
      lines.push(item_text("Extra {at}{share}", amount, raised(amount, steps, cent)))
      total += raised(amount, steps, cent)
    }
  }

  if shipment.marks.has(:home) { lines.push("Free 0.00") }
  lines.push("Total {dollars(total)}")
  Expected { lines, total }
}

fn Entry.shipment(self) -> Shipment? {
  match self {
    :plain(shipment) | :to_moon(shipment) | :unweighed(shipment) | :unzoned(shipment) => shipment
    :unmarked(shipment) => Shipment { ..shipment, marks: [] }
    :empty | :header => none
  }
}

fn Entry.zone(self) -> Text {
  if self is :to_moon(_) { return "MOON" }
  if @shipment()?.is_far == true { "FAR" } else { "NEAR" }
}

const chart = "postcode digits 3\nzone near for 1\nzone far for 12-14\n"

// A postcode that the chart puts in the entry's zone.
fn Entry.postcode(self) -> Text {
  match @zone() {
    "NEAR" => "1 50"
    "FAR" => "14-9"
    else => "200"
  }
}

fn span_text(first: Int, last: Int) -> Text {
  if last > first { "lines {first}-{last}" } else { "line {first}" }
}

// The winner's position and total, if there's a winner, and the parcel's lines in the report.
fn model_choice(offers: [Offer], shipment: Shipment, entry: Entry) -> ((Int, Int)?, List<Text>) {
  if entry is :unweighed(_) { return (none, ["REFUSED: the weight is blank"]) }
  alone = offers.map(offer => model_parcel(offer.rules, offer.limit, shipment, entry))
  lowest = alone.filter_map(expected => expected.total).min() else {
    var refusals = List<Text>()
    for at, offer in offers {
      service = if offers.size > 1 { " by {offer.name}" } else { "" }
      refusals.push("REFUSED{service}: {alone[at].lines[0]}")
    }

    return (none, refusals)
  }

  winner = alone.find_where(expected => expected.total == lowest) else panic("one is the lowest")
  var lines = List<Text>()
  if offers.size > 1 { lines.push("Service {offers[winner].name}") }
  lines.extend(alone[winner].lines)
  for at, offer in offers {
    if alone[at].total is some(total) {
      if at != winner { lines.push("Or {offer.name}: {dollars(total)}") }
    } else {
      lines.push("Not by {offer.name}: {alone[at].lines[0]}")
    }
  }

  ((winner, lowest), lines)
}

fn model_report(offers: [Offer], entries: [Entry]) -> List<Text> {
  var lines = List<Text>(), sales = List<(Int, Int)>(), refused = 0, last_line = 1
  for at, entry in entries {
    first_line = last_line + 1
    last_line = first_line + (entry.shipment()?.note_breaks else 0)
    shipment = entry.shipment() else continue
    (sale, body) = model_choice(offers, shipment, entry)
    if sale is some(made) { sales.push(made) } else { refused += 1 }
    lines.push("P{at / 2} ({span_text(first_line, last_line)})")
    lines.extend(body)
    lines.push("")
  }

  if offers.size > 1 {
    for at, offer in offers {
      won = sales.filter(sale => sale.0 == at)
      lines.push("{offer.name}: {won.size} priced, postage {dollars(won.sum(sale => sale.1))}")
    }
  }

  postage = sales.sum(sale => sale.1)
  lines.push("{sales.size} priced, {refused} refused. Total postage: {dollars(postage)}")
  lines
}

// A parcel's service, zone, postage and reason, as they're written in the list.
fn model_cells(offers: [Offer], shipment: Shipment, entry: Entry) -> Text {
  if entry is :unweighed(_) { return ",,,the weight is blank" }
  (sale, _) = model_choice(offers, shipment, entry)
  if sale is some((winner, total)) {
    return "{offers[winner].name},{entry.zone()},{dollars(total)},"
  }

  reasons = offers.map(offer => {
    service = if offers.size > 1 { "{offer.name}: " } else { "" }
    "{service}{model_parcel(offer.rules, offer.limit, shipment, entry).lines[0]}"
  })

  reason = reasons.join("; ")
  quote = if reason.contains(",") or reason.contains(`"`) { `"` } else { "" }
  ",,,{quote}{reason.replace(`"`, `""`)}{quote}"
}

fn model_list(offers: [Offer], entries: [Entry]) -> Text {
  var text = "id,source,service,zone,postage,reason\n", last_line = 1
  for at, entry in entries {
    first_line = last_line + 1
    last_line = first_line + (entry.shipment()?.note_breaks else 0)
    shipment = entry.shipment() else continue
    text += "P{at / 2},{span_text(first_line, last_line)},{model_cells(offers, shipment, entry)}\n"
  }

  text
}

fn roundings(what: Str, steps: [Step], places: Int) -> Text {
  steps.map(step => "round {what} up to {decimal(step, places)}\n").join("")
}

fn test_text(test: Test) -> Text {
  match test {
    :marked(mark) => "marked {mark.name}"
    :near => "zone near"
    :far => "zone far"
    :long => "length over 10"
    :large => "length plus girth over 30"
    :heavy => "actual weight over 3"
    :billed_heavy => "billable weight over 3"
  }
}

fn surcharge_text(at: Int, fee: Str, when: When, steps: [Step]) -> Text {
  cases = when.map(tests => tests.map(test => test_text(test)).join(" and "))
  condition = if cases.is_empty() { "" } else { "if {cases.join(" or ")}" }
  "surcharge Extra {at}: {fee} {condition}\n{roundings("surcharge", steps, 2)}"
}

fn tariff_text(rules: Rules, limit_tenths: Int) -> Text {
  limit = "size limit {decimal(limit_tenths, 1)}\n"
  divisor = "divisor {rules.divisor}\n"
  var text = roundings("sides", rules.first_side_steps, 1)
  text += if rules.is_limit_first { limit } else { divisor }
  text += roundings("sides", rules.later_side_steps, 1)
  text += if rules.is_limit_first { divisor } else { limit }
  text += roundings("actual weight", rules.actual_steps, 1)
  text += roundings("dimensional weight", rules.dimensional_steps, 1)
  text += roundings("billable weight", rules.billable_steps, 1)
  text += "zones near far\n"
  for (weight, near, far) in rate_table {
    text += "up to {weight} {decimal(near, 2)} {decimal(far, 2)}\n"
  }

  text += roundings("base rate", rules.base_steps, 2)
  for at, line in rules.lines {
    text += match line {
      :flat(cents, when, steps) => surcharge_text(at, decimal(cents, 2), when, steps)
      :of_base(percent, when, steps) => surcharge_text(at, "{percent}% of base rate", when, steps)
      :of_total(percent, when, steps) => surcharge_text(at, "{percent}% of total", when, steps)
      :round_total(step) => roundings("total", [step], 2)
    }
  }

  text + "surcharge Free: 0 if marked home\n" + if rules.has_chart { chart } else { "" }
}

// Ids repeat, since they're only labels.
fn parcels_text(entries: [Entry]) -> Text {
  header = "id,weight,length,width,height,zone,postcode,marks,note\n"
  var text = Text(header)
  for at, entry in entries {
    shipment = entry.shipment() else {
      text += if entry is :header { header } else { ",,,,,,\n" }
      continue
    }

    weight = if entry is :unweighed(_) { "" } else { decimal(shipment.weight, 1) }
    sides = shipment.sides.map(side => decimal(side, 1)).join(",")
    marks = shipment.marks.map(mark => mark.name).join(" ")
    note = "\"{"\n".repeat(shipment.note_breaks)}\""
    zone = if entry is :unzoned(_) { "" } else { entry.zone().lower_ascii() }
    text += "P{at / 2},{weight},{sides},{zone},{entry.postcode()},{marks},{note}\n"
  }

  text
}

// The first parcel has only marks that the first tariff knows, so that most runs have a price.
test "matches a simple model" (rules: Rules, rivals: Rivals, first: Shipment, others: Entries) {
  var entries: List<Entry> = [
    :plain(Shipment { ..first, marks: first.marks.filter(mark => knows(rules, mark)) }),
  ]
  entries.extend(others)
  shipments = entries.filter_map(entry => entry.shipment())
  var offers = List<Offer>(), services = List<Service>()
  for at, drawn in [rules] + rivals {
    sizes = shipments.map(shipment => size_of(drawn, shipment, not drawn.is_limit_first))
    limit = (sizes.max() else panic("there's a first parcel")) + drawn.slack

    accepted = some(read_tariff(tariff_text(drawn, limit))) catch _ { none }
    expect (accepted is none) == has_case(drawn, tests => tests.has(:near) and tests.has(:far))
    tariff = accepted else continue
    offers.push(Offer { name: "S{at}", rules: drawn, limit })
    services.push(Service { name: "S{at}", tariff })
  }

  if services.is_empty() { return }
  var printed = List<u8>()
  rows = read_parcels(parcels_text(entries), needs_of(services))
  _ = write_report(services, rows, part => printed.extend(part))

  // The model leaves out the padding that lines up the columns.
  lines = printed.utf8_lossy().lines().map(line => line.words().list().join(" "))
  expect lines == model_report(offers, entries)

  var listed = List<u8>()
  _ = write_list(services, rows, line => listed.extend(line))
  expect listed.utf8_lossy() == model_list(offers, entries)
}

type FileLine = parcel | ditto | nothing | commas | header
type Ending = lf | cr_lf

// The header has so many columns that all between two ditto marks can pass for one cell.
test "each line is the header, an empty row, or in the heading of just one row" (
  drawn: List<(FileLine, Ending)>,
  is_last_ended: Bool,
) {
  var lines = copy drawn
  if lines.count(line => line.0 is :ditto) % 2 == 1 { lines.push((:ditto, :lf)) }

  header = "id,weight,length,width,height,zone,note,dock"
  var text = Text(header), expected = List<Text>(), opened: Int? = none
  for at, (line, ending) in lines {
    number = at + 2
    text += if ending is :lf { "\n" } else { "\r\n" }
    text += match line {
      :parcel => "P{number},1,1,1,1,2"
      :ditto => "P{number},1,1,1,1,2,\""
      :nothing => ""
      :commas => ",,"
      // Inside quotes, two lines with a whole row's commas would stop the run.
      :header => if opened is none { header } else { "id,weight,zone" }
    }

    match (line, opened) {
      (:parcel, none) => expected.push("P{number} (line {number})")
      (:ditto, none) => opened = number
      (:ditto, some(first)) => {
        expected.push("P{first} (lines {first}-{number})")
        opened = none
      }
      else => {}
    }
  }

  if is_last_ended { text += "\n" }
  var printed = List<u8>()
  tariff = read_tariff("size limit 9\ndivisor 9\nzones 2\nup to 9 9")
  _ = write_report(
    [Service { name: "only", tariff }],
    read_parcels(text),
    part => printed.extend(part),
  )
  report = printed.utf8_lossy()
  expect report.lines().filter(line => line.starts_with("P")).map(line => Text(line)) == expected
}
