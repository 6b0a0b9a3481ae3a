// Compares the program, from the text of both files to the printed total, with a model that's
// written from the spec in whole numbers. The model calls none of the program's arithmetic.
import ./parcel_file { read_parcels }
import ./tariff_file { read_tariff }

type Tenths = Int where 1 <= it <= 300
type Step = Int where 1 <= it <= 25  // in tenths, or in cents for money
type Steps = List<Step> where it.size <= 3
type Percent = Int where 0 <= it <= 40
type Divisor = Int where 100 <= it <= 200
type Slack = Int where -2 <= it <= 20

type When = always | if_home | if_long | if_large | if_heavy | if_billed_heavy

type Line =
  | flat(cents: Step, When, Steps)
  | of_base(Percent, When, Steps)
  | of_total(Percent, When, Steps)
  | round_total(Step)

type Lines = List<Line> where it.size <= 5

data Shipment { sides: [Tenths; 3], weight: Tenths, is_far: Bool, is_home: Bool }

data Rules {
  first_side_steps: Steps,
  later_side_steps: Steps,
  is_limit_first: Bool,  // or else the divisor comes between the two sets of side steps
  slack: Slack,          // how far the limit is above the parcel's size, so that it's often close
  divisor: Divisor,
  actual_steps: Steps,
  dimensional_steps: Steps,
  billable_steps: Steps,
  base_steps: Steps,
  lines: Lines,
}

// Each row has a weight, and then its rates in cents for the near zone and the far one.
const rate_table: [(Int, Int, Int)] = [
  (1, 501, 707),
  (2, 613, 859),
  (5, 850, 1100),
  (15, 1299, 1777),
  (60, 3000, 4525),
]

// Money is counted in units that leave five percentages of a cent whole.
const cent = 10_000_000_000

fn decimal(units: Int, places: Int) -> Text {
  "{units / 10.pow(places)}.{(units % 10.pow(places)).zero_pad(places)}"
}

fn raised(value: Int, steps: [Step], scale: Int = 1) -> Int {
  var current = value
  for step in steps {
    past_step = current % (step * scale)
    if past_step > 0 { current += step * scale - past_step }
  }

  current
}

fn sorted_sides(rules: Rules, shipment: Shipment, sees_all_steps: Bool) -> List<Int> {
  steps = if sees_all_steps {
    rules.first_side_steps + rules.later_side_steps
  } else {
    rules.first_side_steps
  }

  shipment.sides.map(side => raised(side, steps)).sorted()
}

fn size_of(rules: Rules, shipment: Shipment, sees_all_steps: Bool) -> Int {
  sides = sorted_sides(rules, shipment, sees_all_steps)
  sides[2] + 2 * (sides[0] + sides[1])
}

// Returns the total, or none if the parcel is too heavy.
fn model_total(rules: Rules, shipment: Shipment) -> Int? {
  // Weights are counted in units that leave a volume over the divisor whole.
  tenth = 100 * rules.divisor
  sides = sorted_sides(rules, shipment, rules.is_limit_first)
  actual = raised(shipment.weight * tenth, rules.actual_steps, tenth)
  dimensional = raised(sides[0] * sides[1] * sides[2], rules.dimensional_steps, tenth)
  billable = raised(max(actual, dimensional), rules.billable_steps, tenth)
  (_, near, far) = try rate_table.first_where(row => billable <= row.0 * 10 * tenth)
  base = raised((if shipment.is_far { far } else { near }) * cent, rules.base_steps, cent)

  var total = base
  for line in rules.lines {
    (amount, when, steps) = match line {
      :flat(cents, when, steps) => (cents * cent, when, steps)
      :of_base(percent, when, steps) => (base * percent / 100, when, steps)
      :of_total(percent, when, steps) => (total * percent / 100, when, steps)
      :round_total(step) => {
        total = raised(total, [step], cent)
        continue
      }
    }

    applies = match when {
      :always => true
      :if_home => shipment.is_home
      :if_long => sorted_sides(rules, shipment, sees_all_steps: true)[2] > 100
      :if_large => size_of(rules, shipment, sees_all_steps: true) > 300
      :if_heavy => actual > 30 * tenth
      :if_billed_heavy => billable > 30 * tenth
    }

    if applies { total += raised(amount, steps, cent) }
  }

  total
}

fn roundings(what: Str, steps: [Step], places: Int) -> Text {
  steps.map(step => "round {what} up to {decimal(step, places)}\n").join("")
}

fn surcharge_text(fee: Str, when: When, steps: [Step]) -> Text {
  condition = match when {
    :always => ""
    :if_home => "if marked home"
    :if_long => "if length over 10"
    :if_large => "if length plus girth over 30"
    :if_heavy => "if actual weight over 3"
    :if_billed_heavy => "if billable weight over 3"
  }

  "surcharge Extra: {fee} {condition}\n{roundings("surcharge", steps, 2)}"
}

fn tariff_text(rules: Rules, limit_tenths: Int) -> Text {
  limit = "size limit {decimal(limit_tenths, 1)}\n"
  divisor = "divisor {rules.divisor}\n"
  var text = roundings("sides", rules.first_side_steps, 1)
  text += if rules.is_limit_first { limit } else { divisor }
  text += roundings("sides", rules.later_side_steps, 1)
  text += if rules.is_limit_first { divisor } else { limit }
  text += roundings("actual weight", rules.actual_steps, 1)
  text += roundings("dimensional weight", rules.dimensional_steps, 1)
  text += roundings("billable weight", rules.billable_steps, 1)
  text += "zones near far\n"
  for (weight, near, far) in rate_table {
    text += "up to {weight} {decimal(near, 2)} {decimal(far, 2)}\n"
  }

  text += roundings("base rate", rules.base_steps, 2)
  for line in rules.lines {
    text += match line {
      :flat(cents, when, steps) => surcharge_text(decimal(cents, 2), when, steps)
      :of_base(percent, when, steps) => surcharge_text("{percent}% of base rate", when, steps)
      :of_total(percent, when, steps) => surcharge_text("{percent}% of total", when, steps)
      :round_total(step) => roundings("total", [step], 2)
    }
  }

  text + "surcharge Free: 0 if marked home\n"  // The mark has to be one that the tariff knows.
}

fn parcels_text(shipment: Shipment) -> Text {
  sides = shipment.sides.map(side => decimal(side, 1)).join(",")
  zone = if shipment.is_far { "far" } else { "near" }
  marks = if shipment.is_home { "home" } else { "" }
  "id,weight,length,width,height,zone,marks\nA,{decimal(shipment.weight, 1)},{sides},{zone},{marks}"
}

// Reads the amount at the end of a printed line.
fn printed_amount(line: Str) -> Int {
  word = line.words().last() else panic("the line isn't blank")
  Amount.read(word)?.units else panic("an item ends with its amount")
}

type Amount = Decimal(12)

test "matches a simple model" (rules: Rules, shipment: Shipment) {
  size = size_of(rules, shipment, not rules.is_limit_first)
  tariff = read_tariff(tariff_text(rules, size + rules.slack))
  var report = Report.new()
  printed = report.add(tariff, read_parcels(parcels_text(shipment))[0])
  lines = printed.trim().lines()
  if rules.slack < 0 {
    expect lines.size == 2 and lines[1].starts_with("  REFUSED: too big")
  } else if model_total(rules, shipment) is some(total) {
    amounts = lines[6..].map(line => printed_amount(line))
    expect amounts.last() == total
    expect amounts[..amounts.size - 1].sum() == total
    expect printed_amount(report.summary()) == total
  } else {
    expect lines.size == 2 and lines[1].starts_with("  REFUSED: too heavy")
  }
}
