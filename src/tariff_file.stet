// Reads a tariff file, which has one rule on each line. README.md gives the layout.
//
// The rules take effect from top to bottom. A line that's placed where it couldn't take effect is
// an error, so that the file never says one order while the prices follow another.
import ./fraction { Fraction, Positive }
import ./tariff {
  Adjustment, Band, Basis, Condition, Fee, SizeRule, Surcharge, Tariff, WeightRule, Zone, zone_name,
}

// `line` is none if the mistake is something that the file lacks.
pub data TariffError { line: Int?, message: Text }

type Mistake { message: Text }

// The parts of a tariff, in the order that they have to come.
table Part    | title: Str {
  measuring   | "the sides, the divisor, and the actual and dimensional weights"
  billable    | "rounding the billable weight"
  rates       | "the rate table"
  base_rate   | "rounding the base rate"
  adjustments | "the surcharges, and rounding the total"
}

// What the lines have said so far.
type Draft {
  current_part: Part = :measuring,
  side_steps: List<Positive> = [],
  size: SizeRule? = none,
  divisor: Positive? = none,
  steps_before_divisor: List<Positive> = [],
  actual_steps: List<Positive> = [],
  dimensional_steps: List<Positive> = [],
  billable_steps: List<Positive> = [],
  zones: List<Zone> = [],
  base_rate_steps: List<Positive> = [],
  adjustments: List<Adjustment> = [],
}

pub fn read_tariff(text: Str) -> Tariff {
  var draft = Draft {}
  for index, line in text.trim_prefix("\u{feff}").lines() {
    (rule, _) = line.cut('#')
    draft.add_rule(rule) catch Mistake(mistake) {
      fail TariffError { line: index + 1, message: mistake.message }
    }
  }

  draft.finish() catch Mistake(mistake) {
    fail TariffError { line: none, message: mistake.message }
  }
}

fn Draft.add_rule(edit self, rule: Str) {
  lowered = rule.lower_ascii()
  words = lowered.words().list()
  match words {
    [] => {}
    ["round", .., "up", "to", step] => @add_rounding(words[1..words.size - 3], read_positive(step))
    ["size", "limit", limit] => @set_size_limit(read_positive(limit))
    ["divisor", divisor] => @set_divisor(read_positive(divisor))
    ["zones", _, ..] => @set_zones(words[1..])
    ["up", "to", weight, ..] => @add_band(read_positive(weight), words[3..])
    ["surcharge", ..] => @add_surcharge(rule.trim()["surcharge".size..])
    else => reject("\"{rule.trim()}\" isn't a rule. The rules are: {rule_forms}")
  }
}

const rule_forms =
  "round WHAT up to STEP; size limit N; divisor N; zones NAME...; up to WEIGHT RATE...; "
    + "surcharge NAME: FEE [if CONDITION]"

fn Draft.add_rounding(edit self, what: [Str], step: Positive) {
  match what {
    ["sides"] => {
      @enter(:measuring)
      if @size is not none and @divisor is not none {
        reject("the sides have to be rounded above the size limit or the divisor, which use them")
      }

      @side_steps.push(step)
    }
    ["actual", "weight"] => {
      @enter(:measuring)
      @actual_steps.push(step)
    }
    ["dimensional", "weight"] => {
      @enter(:measuring)
      if @divisor is none {
        reject("the dimensional weight has to be rounded below the divisor")
      }

      @dimensional_steps.push(step)
    }
    ["billable", "weight"] => {
      @enter(:billable)
      @billable_steps.push(step)
    }
    ["base", "rate"] => {
      @enter(:base_rate)
      @base_rate_steps.push(step)
    }
    ["surcharge"] => @round_last_surcharge(step)
    ["total"] => {
      @enter(:adjustments)
      @adjustments.push(:round_total(step))
    }
    else => reject("can't round \"{what.join(" ")}\". The choices are: {rounding_choices}")
  }
}

const rounding_choices =
  "sides, actual weight, dimensional weight, billable weight, base rate, surcharge, total"

fn Draft.set_size_limit(edit self, limit: Positive) {
  if @size is not none { reject("there's already a size limit") }
  @size = SizeRule { side_steps: @side_steps, limit }
}

fn Draft.set_divisor(edit self, divisor: Positive) {
  if @divisor is not none { reject("there's already a divisor") }
  @enter(:measuring)
  @divisor = divisor
  @steps_before_divisor = @side_steps
}

fn Draft.set_zones(edit self, names: [Str]) {
  if not @zones.is_empty() { reject("there's already a line of zones") }
  @enter(:rates)
  for name in names.map(name => zone_name(name)) {
    if @zones.any(zone => zone.name == name) { reject("zone {name} is listed twice") }
    @zones.push(Zone { name, bands: [] })
  }
}

fn Draft.add_band(edit self, up_to: Positive, rates: [Str]) {
  if @zones.is_empty() { reject("the rates have to come below the line of zones") }
  @enter(:rates)
  if rates.size != @zones.size {
    reject(
      "expected {@zones.size.with_noun("rate", "rates")}, one for each zone, but found {rates.size}"
    )
  }

  if @zones[0].bands.last() is some(previous) and not up_to.exceeds(previous.up_to) {
    reject("the weight has to be more than {previous.up_to.text()}, which is on the row above")
  }

  for at, rate in rates {
    @zones[at].bands.push(Band { up_to, rate: read_number(rate) })
  }
}

// `text` is what follows the word "surcharge", with the name's capitals intact.
fn Draft.add_surcharge(edit self, text: Str) {
  @enter(:adjustments)
  (name, some(terms)) = text.cut(':') else reject("expected a colon after the surcharge's name")
  if name.is_blank() { reject("the surcharge needs a name before its colon") }
  lowered = terms.lower_ascii()
  words = lowered.words().list()
  fee_end = words.find_where(word => word == "if") else words.size
  fee = read_fee(words[..fee_end])
  cases: List<List<Condition>> = if fee_end < words.size {
    @read_cases(words[fee_end + 1..])
  } else {
    [[]]
  }

  @adjustments.push(:surcharge(Surcharge { name: name.trim(), fee, cases }))
}

// "and" binds more tightly than "or".
fn Draft.read_cases(self, words: [Str]) -> List<List<Condition>> {
  words.split_where(word => word == "or").map(case => {
    case.split_where(word => word == "and").map(condition => @read_condition(condition))
  })
}

fn Draft.read_condition(self, words: [Str]) -> Condition {
  match words {
    ["marked", mark] => :marked(mark)
    ["zone", typed] => {
      name = zone_name(typed)
      if not @zones.any(zone => zone.name == name) { reject("the rate table has no zone {name}") }
      :in_zone(name)
    }
    ["length", "over", limit] => :over(:length, read_number(limit))
    ["length", "plus", "girth", "over", limit] => :over(:length_plus_girth, read_number(limit))
    ["actual", "weight", "over", limit] => :over(:actual_weight, read_number(limit))
    ["billable", "weight", "over", limit] => :over(:billable_weight, read_number(limit))
    else => reject("\"{words.join(" ")}\" isn't a condition. The conditions are: {condition_forms}")
  }
}

const condition_forms = "marked WORD; zone NAME; length over N; length plus girth over N; "
  + "actual weight over N; billable weight over N"

fn Draft.round_last_surcharge(edit self, step: Positive) {
  some(:surcharge(surcharge)) =
    edit @adjustments.last() else reject("a surcharge has to be rounded just below its own line")
  surcharge.steps.push(step)
}

fn Draft.enter(edit self, next: Part) {
  if Int(next) < Int(@current_part) { reject("this line has to come above {@current_part.title}") }
  @current_part = next
}

fn Draft.finish(self) -> Tariff {
  size = @size else reject("there's no size limit. Add a line such as \"size limit 165\"")
  divisor = @divisor else reject("there's no divisor. Add a line such as \"divisor 139\"")
  if @zones.is_empty() or @zones[0].bands.is_empty() {
    reject("there are no rates. Add lines such as \"zones 2 3\" and \"up to 5 9.45 10.10\"")
  }

  weight = WeightRule {
    side_steps: @steps_before_divisor,
    divisor,
    actual_steps: @actual_steps,
    dimensional_steps: @dimensional_steps,
    billable_steps: @billable_steps,
  }

  Tariff {
    side_steps: @side_steps,
    size,
    weight,
    zones: @zones,
    base_rate_steps: @base_rate_steps,
    adjustments: @adjustments,
  }
}

fn read_fee(words: [Str]) -> Fee {
  match words {
    [amount] if not amount.ends_with("%") => :flat(read_number(amount))
    [share, "of", "base", "rate"] => read_percent(share, :base_rate)
    [share, "of", "total"] => read_percent(share, :total)
    else => reject("expected a fee such as \"4.15\", \"5% of base rate\" or \"5% of total\"")
  }
}

fn read_percent(word: Str, basis: Basis) -> Fee {
  percent = word.strip_suffix("%") else reject("expected a % after \"{word}\"")
  :percent(read_number(percent), basis)
}

fn read_number(word: Str) -> Fraction {
  Fraction.read(word) else reject("expected a number such as 12 or 0.5, but found \"{word}\"")
}

fn read_positive(word: Str) -> Positive {
  Positive.of(read_number(word)) else reject("expected a number above 0, but found \"{word}\"")
}

fn reject(message: Str) -> never { fail Mistake { message } }
