// Builds a tariff from its rules.
//
// The rules take effect from top to bottom. A line that's placed where it couldn't take effect is
// an error, so that the file never says one order while the prices follow another.
import ./chart { Chart, Entry }
import ./fraction { Fraction, Positive }
import ./repeats { Identity, SurchargeSet, adjustment_identities, has_no_repeat }
import ./rules {
  Rule, Subject, are_distinct, fits_below, has_divisor, has_limit, names_only, stage_reached,
  bands_in, charge_lines, agree_on_zone, follows, is_rate_table, reject, sees_sides, steps_for,
  written_out, zone_names, entries_fit, has_half_a_chart, is_chart_of, rule_identities,
}
import ./tariff { Adjustment, Band, Condition, SizeRule, Surcharge, Tariff, WeightRule, Zone }

// The parts of a tariff, in the order that they have to come. The rows have to match `Stage` in
// rules.stet.
table Part    | title: Str {
  measuring   | "the sides, the divisor, and the actual and dimensional weights"
  billable    | "rounding the billable weight"
  rates       | "the rate table"
  base_rate   | "rounding the base rate"
  adjustments | "the surcharges, and rounding the total"
  chart       | "the postcode chart"
}

// What the lines have said so far.
pub type Draft {
  pub readonly rules: ProofOnly<List<Rule>> = proof_only([]),
  current_part: Part = :measuring,
  side_steps: List<Positive> = [],
  size: SizeRule? = none,
  divisor: Positive? = none,
  steps_before_divisor: List<Positive> = [],
  actual_steps: List<Positive> = [],
  dimensional_steps: List<Positive> = [],
  billable_steps: List<Positive> = [],
  zones: List<Zone> = [],
  base_rate_steps: List<Positive> = [],
  adjustments: List<Adjustment> = [],
  surcharges: SurchargeSet = SurchargeSet.new(),
  chart: Chart? = none,
}

// Whether each of the rules so far is in its place.
pub spec fn Draft.is_faithful(self) -> Bool {
  @side_steps == steps_for(@rules, :sides)
    and (if @size is some(size) { sees_sides(@rules, :size_limit(size.limit), size.side_steps) })
    and (if @divisor is some(divisor) {
      sees_sides(@rules, :divisor(divisor), @steps_before_divisor)
    })
    and @actual_steps == steps_for(@rules, :actual_weight)
    and @dimensional_steps == steps_for(@rules, :dimensional_weight)
    and @billable_steps == steps_for(@rules, :billable_weight)
    and is_rate_table(@zones, @rules)
    and @base_rate_steps == steps_for(@rules, :base_rate)
    and written_out(@adjustments) == charge_lines(@rules)
    and @surcharges.identities == rule_identities(@rules)
    and @surcharges.identities == adjustment_identities(@adjustments)
    and is_chart_of(@chart, @rules)
    and Int(@current_part) == stage_reached(@rules)
    and (@adjustments.is_empty() or @current_part is :adjustments | :chart)
    and (@chart is not none) == (@current_part == :chart)
    and (@size is not none) == has_limit(@rules)
    and (@divisor is not none) == has_divisor(@rules)
}

pub fn Draft.new() -> Draft {
  claim result.is_faithful() and result.rules.is_empty()

  Draft {}
}

pub fn Draft.add(edit self, rule: Rule) {
  proved require @is_faithful()
  claim if succeeds { @rules == old @rules + [rule] and @is_faithful() }
  claim succeeds == fits_below(rule, old @rules)

  spec before = self
  prove @zones.map(zone => zone.name) == zone_names(@rules)
  match rule {
    :blank => {}
    :round(subject, step) => @add_rounding(subject, step)
    :size_limit(limit) => @set_size_limit(limit)
    :divisor(divisor) => @set_divisor(divisor)
    :zones(names) => @set_zones(names)
    :band(up_to, rates) => @add_band(up_to, rates)
    :surcharge(name, fee, cases) => @add_surcharge(Surcharge { name, fee, cases })
    :postcode_digits(lengths) => @start_chart(lengths)
    :entries(entries) => @add_entries(entries)
  }

  @rules = proof_only(@rules + [rule])
  prove @rules[..@rules.size - 1] == before.rules
  prove is_rate_table(@zones, @rules)
  prove written_out(@adjustments) == charge_lines(@rules)
}

fn Draft.add_rounding(edit self, subject: Subject, step: Positive) {
  match subject {
    :sides => {
      @enter(:measuring)
      if @size is not none and @divisor is not none {
        reject("the sides have to be rounded above the size limit or the divisor, which use them")
      }

      @side_steps.push(step)
    }
    :actual_weight => {
      @enter(:measuring)
      @actual_steps.push(step)
    }
    :dimensional_weight => {
      @enter(:measuring)
      if @divisor is none {
        reject("the dimensional weight has to be rounded below the divisor")
      }

      @dimensional_steps.push(step)
    }
    :billable_weight => {
      @enter(:billable)
      @billable_steps.push(step)
    }
    :base_rate => {
      @enter(:base_rate)
      @base_rate_steps.push(step)
    }
    :surcharge => {
      @enter(:adjustments)
      @round_last_surcharge(step)
    }
    :total => {
      @enter(:adjustments)
      @adjustments.push(:round_total(step))
    }
  }
}

// The limit changes no value, so it enters no part, and may be anywhere above the chart.
fn Draft.set_size_limit(edit self, limit: Positive) {
  if @size is not none { reject("there's already a size limit") }
  @reject_if_past(:adjustments)
  @size = SizeRule { side_steps: @side_steps, limit }
}

fn Draft.set_divisor(edit self, divisor: Positive) {
  if @divisor is not none { reject("there's already a divisor") }
  @enter(:measuring)
  @divisor = divisor
  @steps_before_divisor = @side_steps
}

fn Draft.set_zones(edit self, names: [Text]) {
  claim if succeeds {
    identical(self, Draft { ..old self, current_part: :rates, zones: @zones })
  }

  claim if succeeds and is_rate_table(old @zones, @rules) {
    is_rate_table(@zones, @rules + [Rule.zones(names)])
  }

  claim succeeds == ((old @zones).is_empty() and (old self).allows(:rates) and are_distinct(names))

  if not @zones.is_empty() { reject("there's already a line of zones") }
  @enter(:rates)
  for at, name in names {
    invariant @zones.size == at and are_distinct(names[..at])
    invariant every column, zone in @zones { zone.name == names[column] and zone.bands.is_empty() }

    if @zones.any(zone => zone.name == name) { reject("zone {name} is listed twice") }
    @zones.push(Zone { name, bands: [] })
  }
}

fn Draft.add_band(edit self, up_to: Positive, rates: [Fraction]) {
  claim if succeeds {
    identical(self, Draft { ..old self, current_part: :rates, zones: @zones })
  }

  claim if succeeds and is_rate_table(old @zones, @rules) {
    is_rate_table(@zones, @rules + [Rule.band(up_to, rates)])
  }

  if @zones.is_empty() { reject("the rates have to come below the line of zones") }
  @enter(:rates)
  if rates.size != @zones.size {
    reject(
      "expected {@zones.size.with_noun("rate", "rates")}, one for each zone, but found {rates.size}"
    )
  }

  if @zones[0].bands.last() is some(previous) and not up_to.exceeds(previous.up_to) {
    reject("the weight has to be more than {previous.up_to.text()}, which is on the row above")
  }

  for at, rate in rates { @zones[at].bands.push(Band { up_to, rate }) }
}

fn Draft.add_surcharge(edit self, surcharge: Surcharge) {
  claim if succeeds {
    identical(self, Draft {
      ..old self,
      current_part: :adjustments,
      adjustments: @adjustments,
      surcharges: @surcharges,
    })
      and @adjustments == old @adjustments + [Adjustment.surcharge(surcharge)]
      and @surcharges.identities == old @surcharges.identities + [Identity.of(surcharge)]
  }

  claim succeeds
    == ((old self).allows(:adjustments)
      and names_only(surcharge.cases, @zones.map(zone => zone.name))
      and (every conditions in surcharge.cases { agree_on_zone(conditions) })
      and every earlier in old @surcharges.identities {
        not Identity.of(surcharge).repeats(earlier)
      })

  @enter(:adjustments)
  for conditions in surcharge.cases {
    for condition in conditions {
      if condition is :in_zone(name) { reject_unknown_zone(@zones, name) }
    }

    reject_two_zones(conditions)
  }

  if not @surcharges.add(Identity.of(surcharge)) {
    reject("there's already a surcharge called \"{surcharge.name}\" for the same parcels")
  }

  @adjustments.push(:surcharge(surcharge))
}

fn reject_unknown_zone(zones: [Zone], name: Str) {
  if not zones.any(zone => zone.name == name) { reject("the rate table has no zone {name}") }
}

// A carrier's "in zones 2 and 3" means either, but here it would never be charged.
fn reject_two_zones(conditions: [Condition]) {
  claim succeeds == agree_on_zone(conditions)

  some(:in_zone(first)) = conditions.first_where(condition => condition is :in_zone(_)) else return
  for condition in conditions {
    if condition is :in_zone(other) and other != first {
      both = "zone {first} and zone {other}"
      reject("no parcel is in both {both}. To charge for either, join them with \"or\"")
    }
  }
}

fn Draft.round_last_surcharge(edit self, step: Positive) {
  claim identical(self, Draft { ..old self, adjustments: @adjustments })
  claim adjustment_identities(@adjustments) == adjustment_identities(old @adjustments)
  claim if succeeds {
    written_out(@adjustments) == written_out(old @adjustments) + [Rule.round(:surcharge, step)]
  }

  some(:surcharge(surcharge)) =
    edit @adjustments.last() else reject("a surcharge has to be rounded just below its own line")
  surcharge.steps.push(step)
}

fn Draft.start_chart(edit self, lengths: [Int]) {
  if @chart is not none { reject("there's already a line of postcode digits") }
  @enter(:chart)
  @chart = Chart.new(lengths)
}

fn Draft.add_entries(edit self, entries: [Entry]) {
  claim identical(self, Draft { ..old self, chart: @chart })
  claim succeeds
    == (old @chart is some(before)
      and entries_fit(entries, @zones.map(zone => zone.name), before.lengths, before.entries))
  claim if succeeds and old @chart is some(before) {
    @chart is some(after)
      and after.lengths == before.lengths
      and after.entries == before.entries + entries
  }

  edit chart = @chart
    else reject("the chart's entries have to come below a line such as \"postcode digits 5\"")
  for entry in entries {
    reject_unknown_zone(@zones, entry.zone)
    chart.add(entry) catch misfit {
      match misfit {
        :too_long => {
          lengths = chart.lengths.map(length => "{length}").join(" or ")
          reject("{entry.text()} is too long for a postcode of {lengths} digits")
        }
        :overlap(earlier) =>
          reject("{entry.text()} overlaps {earlier.text()}, in zone {earlier.zone}")
      }
    }
  }
}

spec fn Draft.allows(self, next: Part) -> Bool { Int(@current_part) <= Int(next) }

fn Draft.enter(edit self, next: Part) {
  @reject_if_past(next)
  @current_part = next
}

// `last` is the last part that the line may be in.
fn Draft.reject_if_past(self, last: Part) {
  if Int(@current_part) > Int(last) { reject("this line has to come above {@current_part.title}") }
}

pub fn Draft.finish(self) -> Tariff {
  proved require @is_faithful()
  claim if succeeds {
    follows(result, @rules) and has_no_repeat(adjustment_identities(result.adjustments))
  }

  claim succeeds
    == (has_limit(@rules)
      and has_divisor(@rules)
      and not bands_in(@rules, 0).is_empty()
      and not has_half_a_chart(@rules))

  size = @size else reject("there's no size limit. Add a line such as \"size limit 165\"")
  divisor = @divisor else reject("there's no divisor. Add a line such as \"divisor 139\"")
  if @zones.is_empty() or @zones[0].bands.is_empty() {
    reject("there are no rates. Add lines such as \"zones 2 3\" and \"up to 5 9.45 10.10\"")
  }

  if @chart is some(chart) and chart.is_empty() {
    reject("the postcode chart has no entries. Add a line such as \"zone 2 for 100-149 606\"")
  }

  weight = WeightRule {
    side_steps: @steps_before_divisor,
    divisor,
    actual_steps: @actual_steps,
    dimensional_steps: @dimensional_steps,
    billable_steps: @billable_steps,
  }

  Tariff {
    side_steps: @side_steps,
    size,
    weight,
    zones: @zones,
    base_rate_steps: @base_rate_steps,
    adjustments: @adjustments,
    chart: @chart,
  }
}
