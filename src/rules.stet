// What each line of a tariff file says, and what a tariff has to hold to follow those lines.
import ./chart { Chart, Entry }
import ./fraction { Fraction, Positive }
import ./repeats { Identity }
import ./tariff { Adjustment, Band, Condition, Fee, Tariff, Zone }

pub type Rule =
  | blank
  | round(Subject, step: Positive)
  | size_limit(Positive)
  | divisor(Positive)
  | zones(names: List<Text>)
  | band(up_to: Positive, rates: List<Fraction>)
  | surcharge(name: Text, Fee, cases: List<List<Condition>>)
  | postcode_digits(lengths: List<Int>)
  | entries(List<Entry>)

// What a `round` line rounds.
pub type Subject =
  | sides
  | actual_weight
  | dimensional_weight
  | billable_weight
  | base_rate
  | surcharge
  | total

// What's wrong with a line, in its wording or in its place.
pub data Mistake { message: Text }

pub fn reject(message: Str) -> never { fail Mistake { message } }

// The steps that the lines give for one subject, from top to bottom.
pub spec fn steps_for(rules: [Rule], subject: Subject) -> [Positive] {
  last = rules.last() else return []
  earlier = steps_for(rules[..rules.size - 1], subject)
  if last is :round(rounded, step) and rounded == subject { earlier + [step] } else { earlier }
}

// Whether `line` is among the rules, and `steps` are the roundings of the sides above it.
pub spec fn sees_sides(rules: [Rule], line: Rule, steps: [Positive]) -> Bool {
  last = rules.last() else return false
  above = rules[..rules.size - 1]
  if last == line { steps == steps_for(above, :sides) } else { sees_sides(above, line, steps) }
}

pub spec fn zone_names(rules: [Rule]) -> [Text] {
  last = rules.last() else return []
  earlier = zone_names(rules[..rules.size - 1])
  if last is :zones(names) { earlier + names } else { earlier }
}

pub spec fn has_bands(rules: [Rule]) -> Bool {
  any rule in rules { rule is :band(_, _) }
}

// One column of the rate table, from top to bottom.
pub spec fn bands_in(rules: [Rule], column: Int) -> [Band] {
  claim has_bands(rules) or result.is_empty()

  last = rules.last() else return []
  earlier = bands_in(rules[..rules.size - 1], column)
  if last is :band(up_to, rates) and rates.get(column) is some(rate) {
    earlier + [Band { up_to, rate }]
  } else {
    earlier
  }
}

// The lines that change the bill after its base rate, from top to bottom.
pub spec fn charge_lines(rules: [Rule]) -> [Rule] {
  last = rules.last() else return []
  earlier = charge_lines(rules[..rules.size - 1])
  if last is :surcharge(_, _, _) | :round(:surcharge | :total, _) {
    earlier + [last]
  } else {
    earlier
  }
}

// The adjustments written out as lines again, with each surcharge's roundings just below it.
pub spec fn written_out(adjustments: [Adjustment]) -> [Rule] {
  last = adjustments.last() else return []
  earlier = written_out(adjustments[..adjustments.size - 1])
  match last {
    :round_total(step) => earlier + [Rule.round(:total, step)]
    :surcharge(surcharge) => earlier
      + [Rule.surcharge(surcharge.name, surcharge.fee, surcharge.cases)]
      + surcharge.steps.map(step => Rule.round(:surcharge, step))
  }
}

// The name and the condition of each surcharge, from top to bottom.
pub spec fn rule_identities(rules: [Rule]) -> [Identity] {
  last = rules.last() else return []
  earlier = rule_identities(rules[..rules.size - 1])
  if last is :surcharge(name, _, cases) { earlier + [Identity { name, cases }] } else { earlier }
}

// The lengths that a postcode may have, or none if the lines don't start a chart.
pub spec fn lengths_in(rules: [Rule]) -> [Int]? {
  last = rules.last() else return none
  if last is :postcode_digits(lengths) { lengths } else { lengths_in(rules[..rules.size - 1]) }
}

// The chart's entries, in the order written.
pub spec fn entries_in(rules: [Rule]) -> [Entry] {
  last = rules.last() else return []
  earlier = entries_in(rules[..rules.size - 1])
  if last is :entries(entries) { earlier + entries } else { earlier }
}

pub spec fn is_chart_of(chart: Chart?, rules: [Rule]) -> Bool {
  found = chart else return lengths_in(rules) is none and entries_in(rules).is_empty()
  lengths_in(rules) is some(lengths)
    and found.lengths == lengths
    and found.entries == entries_in(rules)
}

pub spec fn has_half_a_chart(rules: [Rule]) -> Bool {
  (lengths_in(rules) is none) != entries_in(rules).is_empty()
}

// Whether each line is in its place in the tariff, in the order written, and nothing else is.
pub spec fn follows(tariff: Tariff, rules: [Rule]) -> Bool {
  Tariff { side_steps, size, weight, zones, base_rate_steps, adjustments, chart } = tariff
  side_steps == steps_for(rules, :sides)
    and sees_sides(rules, :size_limit(size.limit), size.side_steps)
    and sees_sides(rules, :divisor(weight.divisor), weight.side_steps)
    and weight.actual_steps == steps_for(rules, :actual_weight)
    and weight.dimensional_steps == steps_for(rules, :dimensional_weight)
    and weight.billable_steps == steps_for(rules, :billable_weight)
    and is_rate_table(zones, rules)
    and base_rate_steps == steps_for(rules, :base_rate)
    and written_out(adjustments) == charge_lines(rules)
    and is_chart_of(chart, rules)
}

pub spec fn is_rate_table(zones: [Zone], rules: [Rule]) -> Bool {
  names = zone_names(rules)
  zones.size == names.size
    and (zones.size > 0 or not has_bands(rules))
    and every column in 0..zones.size {
      zones[column].name == names[column] and zones[column].bands == bands_in(rules, column)
    }
}

// The stages in which a tariff's lines take effect, in order. The chart ends the file.
//
// These have to match the rows of `Part` in draft.stet, one for one, since `Draft.is_faithful`
// compares their positions. They're written twice so that a slip in either order fails the proof.
spec type Stage = measuring | billable | rates | base_rate | adjustments | chart

// The size limit changes no value, so it has no stage.
spec fn stage_of(rule: Rule) -> Stage? {
  match rule {
    :blank | :size_limit(_) => none
    :round(:sides | :actual_weight | :dimensional_weight, _) | :divisor(_) => :measuring
    :round(:billable_weight, _) => :billable
    :zones(_) | :band(_, _) => :rates
    :round(:base_rate, _) => :base_rate
    :surcharge(_, _, _) | :round(:surcharge | :total, _) => :adjustments
    :postcode_digits(_) | :entries(_) => :chart
  }
}

// The position of the latest stage that any of the lines is in.
pub spec fn stage_reached(rules: [Rule]) -> Int {
  claim Int(Stage.measuring) <= result <= Int(Stage.chart)
  claim every rule in rules { Int(stage_of(rule) else :measuring) <= result }

  last = rules.last() else return Int(Stage.measuring)
  max(stage_reached(rules[..rules.size - 1]), Int(stage_of(last) else :measuring))
}

pub spec fn has_limit(rules: [Rule]) -> Bool {
  any rule in rules { rule is :size_limit(_) }
}

pub spec fn has_divisor(rules: [Rule]) -> Bool {
  any rule in rules { rule is :divisor(_) }
}

pub spec fn are_distinct(names: [Text]) -> Bool {
  every at in 0..names.size { not names[..at].has(names[at]) }
}

pub spec fn names_only(cases: [List<Condition>], zones: [Text]) -> Bool {
  every conditions in cases {
    every condition in conditions {
      if condition is :in_zone(name) { zones.has(name) }
    }
  }
}

// Whether a parcel could be in all the zones that the conditions ask for.
pub spec fn agree_on_zone(conditions: [Condition]) -> Bool {
  every one in conditions {
    every other in conditions {
      if one is :in_zone(_) and other is :in_zone(_) { one == other }
    }
  }
}

// Whether each entry is for one of the zones, isn't longer than all of the `lengths`, and overlaps
// none that's before it or in `above`.
pub spec fn entries_fit(entries: [Entry], zones: [Text], lengths: [Int], above: [Entry]) -> Bool {
  every at, entry in entries {
    zones.has(entry.zone)
      and entry.fits_in(lengths)
      and every earlier in above + entries[..at] { not earlier.overlaps(entry) }
  }
}

// Whether the line can take effect below those, and contradicts none of them.
pub spec fn fits_below(rule: Rule, above: [Rule]) -> Bool {
  if stage_of(rule) is some(stage) and Int(stage) < stage_reached(above) { return false }
  zones = zone_names(above)
  match rule {
    :round(:sides, _) => not (has_limit(above) and has_divisor(above))
    :round(:dimensional_weight, _) => has_divisor(above)
    :round(:surcharge, _) =>
      charge_lines(above).last() is some(:surcharge(_, _, _) | :round(:surcharge, _))
    :blank | :round(_, _) => true
    :size_limit(_) => not has_limit(above) and lengths_in(above) is none
    :divisor(_) => not has_divisor(above)
    :zones(names) => zones.is_empty() and are_distinct(names)
    :band(up_to, rates) => 0 < zones.size
      and rates.size == zones.size
      and if bands_in(above, 0).last() is some(lighter) {
        not up_to.value().at_most(lighter.up_to.value())
      }
    :surcharge(name, _, cases) => names_only(cases, zones)
      and (every conditions in cases { agree_on_zone(conditions) })
      and every earlier in rule_identities(above) { not Identity { name, cases }.repeats(earlier) }
    :postcode_digits(_) => lengths_in(above) is none
    :entries(entries) =>
      lengths_in(above) is some(lengths) and entries_fit(entries, zones, lengths, entries_in(above))
  }
}

pub spec fn are_in_order(rules: [Rule]) -> Bool {
  last = rules.last() else return true
  above = rules[..rules.size - 1]
  are_in_order(above) and fits_below(last, above)
}
