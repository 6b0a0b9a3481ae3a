// A carrier's pricing rules. Each list of steps is in the order that the tariff gives them.
import ./chart { Chart }
import ./fraction { Fraction, Positive }

pub data Tariff {
  side_steps: List<Positive> = [],  // all of them, which is what the surcharges see
  size: SizeRule,
  weight: WeightRule,
  zones: List<Zone>,
  base_rate_steps: List<Positive> = [],
  adjustments: List<Adjustment> = [],
  chart: Chart? = none,  // without one, the clerk types each parcel's zone
}

// `side_steps` are the roundings that come before the limit is tested.
pub data SizeRule { side_steps: List<Positive>, limit: Positive }

// `side_steps` are the roundings that come before the volume is taken.
pub data WeightRule {
  side_steps: List<Positive>,
  divisor: Positive,
  actual_steps: List<Positive>,
  dimensional_steps: List<Positive>,
  billable_steps: List<Positive>,
}

// A column of the rate table, with its lightest band first.
pub data Zone { name: Text, bands: List<Band> }

// Zones match whatever their case, so both files' names are kept in capitals.
pub fn zone_name(typed: Str) -> Text {
  claim is_zone_name(result, typed)

  typed.upper_ascii()
}

pub spec fn is_zone_name(name: [u8], typed: [u8]) -> Bool {
  name.size == typed.size and every at in 0..typed.size { name[at] == typed[at].upper_ascii() }
}

// The base rate for billable weights up to and including `up_to`.
pub data Band { up_to: Positive, rate: Fraction }

// Something that's done to the bill after the base rate.
pub type Adjustment = surcharge(Surcharge) | round_total(step: Positive)

// It's charged, once, if a parcel meets all the conditions of any of the `cases`. One case with no
// conditions covers every parcel. `steps` round this surcharge alone, before it's added.
pub data Surcharge {
  name: Text,
  fee: Fee,
  cases: List<List<Condition>>,
  steps: List<Positive> = [],
}

pub type Condition = marked(Text) | in_zone(Text) | over(Measure, threshold: Fraction)

pub type Measure = length | length_plus_girth | actual_weight | billable_weight

pub type Fee = flat(Fraction) | percent(Fraction, Basis)

// What a percentage is taken of: the rounded base rate, or all that's on the bill so far.
pub type Basis = base_rate | total

// Whether a surcharge asks about the mark, anywhere in its condition.
pub spec fn Tariff.knows_mark(self, mark: Text) -> Bool {
  any adjustment in @adjustments {
    adjustment is :surcharge(surcharge)
      and any conditions in surcharge.cases { conditions.has(:marked(mark)) }
  }
}

// The marks that the surcharges ask about, which are the only ones that a parcel may have.
// A mark may be repeated: this is called for each parcel, so it mustn't search the list as it goes.
pub fn Tariff.marks(self) -> List<Text> {
  claim every mark: Text { result.has(mark) == @knows_mark(mark) }

  var marks = List<Text>()
  for adjustment in @adjustments {
    :surcharge(surcharge) = adjustment else continue
    for conditions in surcharge.cases {
      for condition in conditions {
        if condition is :marked(mark) { marks.push(mark) }
      }
    }
  }

  marks
}

// Finds the first band that's heavy enough, or none if the weight is off the end of the table.
pub fn Zone.band_for(self, weight: Fraction) -> Band? {
  claim (result is none) == every band in @bands { not weight.value().at_most(band.up_to.value()) }
  claim if result is some(found) {
    weight.value().at_most(found.up_to.value()) and any at in 0..@bands.size {
      @bands[at] == found
        and every earlier in 0..at { not weight.value().at_most(@bands[earlier].up_to.value()) }
    }
  }

  for at, band in @bands {
    invariant every earlier in 0..at { not weight.value().at_most(@bands[earlier].up_to.value()) }

    if not weight.exceeds(band.up_to) { return band }
  }

  none
}
