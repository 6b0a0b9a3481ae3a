// Prices one parcel by a tariff, or says why it has no price.
import ./bill { Bill }
import ./chart { bare }
import ./charges { Facts, are_items_due, bill_for, total_due }
import ./fraction { Fraction, Ratio, at_most_in_turn }
import ./rounding { Rounded, round_in_order, rounded_in_order }
import ./sides { Sides, size_grows }
import ./tariff { Band, SizeRule, Tariff, WeightRule }

// `marks` are lower-case words such as "residential", which call for surcharges. A tariff goes by
// either `zone` or `postcode`, and both may be blank.
pub data Parcel {
  sides: Sides,
  weight: Fraction,
  zone: Text,
  postcode: Text = "",
  marks: List<Text> = [],
}

// `sides` are as they were rounded for the size limit.
pub data Measurement { sides: Sides, length_plus_girth: Fraction }

// `sides` are as they were rounded for the volume.
pub data Weights { sides: Sides, actual: Rounded, dimensional: Rounded, billable: Rounded }

pub data Price { size: Measurement, weights: Weights, zone: Text, band: Band, bill: Bill }

pub type Refusal =
  | blank_zone
  | too_big(Measurement)
  | unknown_mark(Text)
  | unknown_postcode
  | unknown_zone(Text)
  | too_heavy(billable: Fraction)

pub type Outcome = priced(Price) | refused(Refusal)

spec fn is_size_of(size: Measurement, rule: SizeRule, parcel: Parcel) -> Bool {
  size.sides.are_rounded_from(parcel.sides, rule.side_steps)
    and size.sides.have_length_plus_girth(size.length_plus_girth)
}

fn measure(rule: SizeRule, typed: Sides) -> Measurement {
  sides = typed.rounded(rule.side_steps)
  Measurement { sides, length_plus_girth: sides.length_plus_girth() }
}

spec fn greater(a: Ratio, b: Ratio) -> Ratio {
  if b.at_most(a) { a } else { b }
}

// The billable weight, in the spec's words: the greater of the actual weight and the volume over
// the divisor, with each thing rounded as the tariff says.
spec fn billable_weight(rule: WeightRule, parcel: Parcel) -> Ratio {
  first = rounded_in_order(parcel.sides.first.value(), rule.side_steps)
  second = rounded_in_order(parcel.sides.second.value(), rule.side_steps)
  third = rounded_in_order(parcel.sides.third.value(), rule.side_steps)
  volume = first.times(second).times(third)
  actual = rounded_in_order(parcel.weight.value(), rule.actual_steps)
  dimensional = rounded_in_order(volume.over(rule.divisor.value()), rule.dimensional_steps)
  rounded_in_order(greater(actual, dimensional), rule.billable_steps)
}

// Whether each figure on the way to the billable weight is right, both before and after it's
// rounded. The report shows them, and a surcharge can ask about the actual weight.
spec fn are_weights_of(weights: Weights, rule: WeightRule, parcel: Parcel) -> Bool {
  Weights { sides, actual, dimensional, billable } = weights
  volume = sides.first.value().times(sides.second.value()).times(sides.third.value())
  sides.are_rounded_from(parcel.sides, rule.side_steps)
    and actual.shows(parcel.weight.value(), rule.actual_steps)
    and dimensional.shows(volume.over(rule.divisor.value()), rule.dimensional_steps)
    and billable.shows(
      greater(actual.after.value(), dimensional.after.value()),
      rule.billable_steps,
    )
}

fn weigh(rule: WeightRule, parcel: Parcel) -> Weights {
  claim are_weights_of(result, rule, parcel)
  claim result.billable.after.value() == billable_weight(rule, parcel)

  // No tariff bills a parcel for less than it weighs.
  claim parcel.weight.value().at_most(result.billable.after.value())

  sides = parcel.sides.rounded(rule.side_steps)
  actual = round_in_order(parcel.weight, rule.actual_steps)
  dimensional = round_in_order(sides.volume().over(rule.divisor), rule.dimensional_steps)
  heavier = if dimensional.after.exceeds(actual.after) { dimensional.after } else { actual.after }
  billable = round_in_order(heavier, rule.billable_steps)

  // Taking the greater weight doesn't go down.
  proof at_most_in_turn(parcel.weight.value(), actual.after.value(), heavier.value())

  // Nor does rounding it.
  proof at_most_in_turn(parcel.weight.value(), heavier.value(), billable.after.value())
  Weights { sides, actual, dimensional, billable }
}

spec fn lacks_zone(tariff: Tariff, parcel: Parcel) -> Bool {
  tariff.chart is none and parcel.zone.is_empty()
}

// Whether the tariff's chart puts the parcel in this zone, or there's no chart and the clerk did.
spec fn is_in_zone(tariff: Tariff, parcel: Parcel, zone: [u8]) -> Bool {
  chart = tariff.chart else return zone == parcel.zone
  chart.covers(bare(parcel.postcode)) and chart.gives(bare(parcel.postcode), zone)
}

fn zone_of(tariff: Tariff, parcel: Parcel) -> Text? {
  if tariff.chart is some(chart) { chart.zone_for(parcel.postcode) } else { parcel.zone }
}

fn facts_about(tariff: Tariff, parcel: Parcel, zone: Str, weights: Weights) -> Facts {
  claim result.marks == parcel.marks and result.zone == zone

  // Conditions see the sides after all of their roundings, and each weight after its own.
  claim result.length == parcel.sides.rounded(tariff.side_steps).length()
  claim result.length_plus_girth == parcel.sides.rounded(tariff.side_steps).length_plus_girth()
  claim result.actual_weight == weights.actual.after
  claim result.billable_weight == weights.billable.after

  sides = parcel.sides.rounded(tariff.side_steps)
  Facts {
    marks: parcel.marks,
    zone,
    length: sides.length(),
    length_plus_girth: sides.length_plus_girth(),
    actual_weight: weights.actual.after,
    billable_weight: weights.billable.after,
  }
}

pub fn rate(tariff: Tariff, parcel: Parcel) -> Outcome {
  // A blank zone comes before any other reason, unless the tariff has a chart.
  claim (result is :refused(:blank_zone)) == lacks_zone(tariff, parcel)

  // Any other parcel is refused as too big exactly when it's over the limit.
  claim if not lacks_zone(tariff, parcel) {
    (result is :refused(:too_big(_)))
      == parcel.sides.rounded(tariff.size.side_steps).length_plus_girth().exceeds(tariff.size.limit)
  }

  // The size that's given, with a price or a refusal, is the one that was held against the limit.
  claim if result is :priced(price) { is_size_of(price.size, tariff.size, parcel) }
  claim if result is :refused(:too_big(size)) { is_size_of(size, tariff.size, parcel) }

  // A price is for the billable weight, and comes from the parcel's own zone.
  claim if result is :priced(price) {
    are_weights_of(price.weights, tariff.weight, parcel)
      and price.weights.billable.after.value() == billable_weight(tariff.weight, parcel)
  }

  claim if result is :priced(price) {
    is_in_zone(tariff, parcel, price.zone) and any zone in tariff.zones {
      zone.name == price.zone and zone.band_for(price.weights.billable.after) == some(price.band)
    }
  }

  // Its total and its items are that rate, with the tariff's surcharges and roundings taken in
  // order.
  claim if result is :priced(price) {
    facts = facts_about(tariff, parcel, price.zone, price.weights)
    price.bill.total.value().equals(total_due(tariff, price.band.rate, facts))
      and are_items_due(price.bill.items, tariff, price.band.rate, facts)
  }

  // A parcel has no price if any of its marks is one that the tariff never asks about.
  claim if result is :priced(_) {
    every mark in parcel.marks { tariff.knows_mark(mark) }
  }

  // An unknown mark is the reason that's given before an unknown postcode or zone, or too much
  // weight.
  claim if result is :refused(:unknown_postcode | :unknown_zone(_) | :too_heavy(_)) {
    every mark in parcel.marks { tariff.knows_mark(mark) }
  }

  // The only other reasons to refuse are that the tariff has no such mark, postcode, zone or
  // weight.
  claim if result is :refused(:unknown_mark(mark)) {
    parcel.marks.has(mark) and not tariff.knows_mark(mark)
  }

  claim if result is :refused(:unknown_postcode) {
    tariff.chart is some(chart) and not chart.covers(bare(parcel.postcode))
  }

  claim if result is :refused(:unknown_zone(name)) {
    is_in_zone(tariff, parcel, name) and every zone in tariff.zones { zone.name != name }
  }

  claim if result is :refused(:too_heavy(billable)) {
    billable.value() == billable_weight(tariff.weight, parcel) and any zone in tariff.zones {
      is_in_zone(tariff, parcel, zone.name) and zone.band_for(billable) is none
    }
  }

  if tariff.chart is none and parcel.zone.is_empty() { return :refused(:blank_zone) }
  size = measure(tariff.size, parcel.sides)
  if size.length_plus_girth.exceeds(tariff.size.limit) { return :refused(:too_big(size)) }

  // Passing over a misspelled mark would leave its surcharge off the price.
  if parcel.marks.first_where(mark => not tariff.marks().has(mark)) is some(mark) {
    return :refused(:unknown_mark(mark))
  }

  name = zone_of(tariff, parcel) else return :refused(:unknown_postcode)
  zone =
    tariff.zones.first_where(zone => zone.name == name) else return :refused(:unknown_zone(name))
  weights = weigh(tariff.weight, parcel)
  billable = weights.billable.after
  band = zone.band_for(billable) else return :refused(:too_heavy(billable))
  bill = bill_for(tariff, band.rate, facts_about(tariff, parcel, name, weights))
  :priced(Price { size, weights, zone: name, band, bill })
}

// However the tariff rounds, a parcel that's over the limit as it was typed is refused as too big,
// unless it's refused first for a blank zone.
pub proof fn oversize_is_refused(tariff: Tariff, parcel: Parcel, size: Fraction) {
  require parcel.sides.have_length_plus_girth(size)
  require not size.value().at_most(tariff.size.limit.value())
  claim rate(tariff, parcel) is :refused(:too_big(_) | :blank_zone)

  if lacks_zone(tariff, parcel) { return }
  rounded = parcel.sides.rounded(tariff.size.side_steps)
  rounded_size = rounded.length_plus_girth()
  size_grows(parcel.sides, size, rounded, rounded_size)

  // If the rounded size were within the limit, then the typed size would be too.
  if rounded_size.value().at_most(tariff.size.limit.value()) {
    at_most_in_turn(size.value(), rounded_size.value(), tariff.size.limit.value())
  }
}

// A parcel that's priced from its postcode gets the very price that it would from the same tariff
// without its chart, with the chart's zone typed in.
pub proof fn postcode_costs_what_its_zone_does(tariff: Tariff, parcel: Parcel, price: Price) {
  require tariff.chart is not none, rate(tariff, parcel) == :priced(price)
  claim rate(Tariff { ..tariff, chart: none }, Parcel { ..parcel, zone: price.zone })
    == :priced(price)
}

// A tariff with a chart ignores the zone, and one without ignores the postcode. So it makes no
// difference to a service that a column was read for another one.
pub proof fn other_column_is_ignored(tariff: Tariff, parcel: Parcel, cell: Text) {
  claim if tariff.chart is none {
    rate(tariff, Parcel { ..parcel, postcode: cell }) == rate(tariff, parcel)
  } else {
    rate(tariff, Parcel { ..parcel, zone: cell }) == rate(tariff, parcel)
  }
}
