// What each line of a tariff file says, and what a tariff has to hold to follow those lines.
import ./fraction { Fraction, Positive }
import ./tariff { Adjustment, Band, Condition, Fee, Tariff, Zone }

pub type Rule =
  | blank
  | round(Subject, step: Positive)
  | size_limit(Positive)
  | divisor(Positive)
  | zones(names: List<Text>)
  | band(up_to: Positive, rates: List<Fraction>)
  | surcharge(name: Text, Fee, cases: List<List<Condition>>)

// What a `round` line rounds.
pub type Subject =
  | sides
  | actual_weight
  | dimensional_weight
  | billable_weight
  | base_rate
  | surcharge
  | total

// What's wrong with a line, in its wording or in its place.
pub data Mistake { message: Text }

pub fn reject(message: Str) -> never { fail Mistake { message } }

// The steps that the lines give for one subject, from top to bottom.
pub spec fn steps_for(rules: [Rule], subject: Subject) -> [Positive] {
  last = rules.last() else return []
  earlier = steps_for(rules[..rules.size - 1], subject)
  if last is :round(rounded, step) and rounded == subject { earlier + [step] } else { earlier }
}

// Whether `line` is among the rules, and `steps` are the roundings of the sides above it.
pub spec fn sees_sides(rules: [Rule], line: Rule, steps: [Positive]) -> Bool {
  last = rules.last() else return false
  above = rules[..rules.size - 1]
  if last == line { steps == steps_for(above, :sides) } else { sees_sides(above, line, steps) }
}

pub spec fn zone_names(rules: [Rule]) -> [Text] {
  last = rules.last() else return []
  earlier = zone_names(rules[..rules.size - 1])
  if last is :zones(names) { earlier + names } else { earlier }
}

pub spec fn has_bands(rules: [Rule]) -> Bool {
  any rule in rules { rule is :band(_, _) }
}

// One column of the rate table, from top to bottom.
pub spec fn bands_in(rules: [Rule], column: Int) -> [Band] {
  claim has_bands(rules) or result.is_empty()

  last = rules.last() else return []
  earlier = bands_in(rules[..rules.size - 1], column)
  if last is :band(up_to, rates) and rates.get(column) is some(rate) {
    earlier + [Band { up_to, rate }]
  } else {
    earlier
  }
}

// The lines that change the bill after its base rate, from top to bottom.
pub spec fn charge_lines(rules: [Rule]) -> [Rule] {
  last = rules.last() else return []
  earlier = charge_lines(rules[..rules.size - 1])
  if last is :surcharge(_, _, _) | :round(:surcharge | :total, _) {
    earlier + [last]
  } else {
    earlier
  }
}

// The adjustments written out as lines again, with each surcharge's roundings just below it.
pub spec fn written_out(adjustments: [Adjustment]) -> [Rule] {
  last = adjustments.last() else return []
  earlier = written_out(adjustments[..adjustments.size - 1])
  match last {
    :round_total(step) => earlier + [Rule.round(:total, step)]
    :surcharge(surcharge) => earlier
      + [Rule.surcharge(surcharge.name, surcharge.fee, surcharge.cases)]
      + surcharge.steps.map(step => Rule.round(:surcharge, step))
  }
}

// Whether each line is in its place in the tariff, in the order written, and nothing else is.
pub spec fn follows(tariff: Tariff, rules: [Rule]) -> Bool {
  Tariff { side_steps, size, weight, zones, base_rate_steps, adjustments } = tariff
  side_steps == steps_for(rules, :sides)
    and sees_sides(rules, :size_limit(size.limit), size.side_steps)
    and sees_sides(rules, :divisor(weight.divisor), weight.side_steps)
    and weight.actual_steps == steps_for(rules, :actual_weight)
    and weight.dimensional_steps == steps_for(rules, :dimensional_weight)
    and weight.billable_steps == steps_for(rules, :billable_weight)
    and is_rate_table(zones, rules)
    and base_rate_steps == steps_for(rules, :base_rate)
    and written_out(adjustments) == charge_lines(rules)
}

pub spec fn is_rate_table(zones: [Zone], rules: [Rule]) -> Bool {
  names = zone_names(rules)
  zones.size == names.size
    and (zones.size > 0 or not has_bands(rules))
    and every column in 0..zones.size {
      zones[column].name == names[column] and zones[column].bands == bands_in(rules, column)
    }
}
