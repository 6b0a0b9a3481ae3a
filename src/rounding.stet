// Rounding up to a tariff's steps. Nothing else in the program changes a value by rounding it.
import ./fraction { Fraction, Positive, Ratio, equal_ceilings }

// Whether the value is a whole number of steps.
spec fn is_on_step(value: Ratio, step: Positive) -> Bool {
  steps = value.over(step.value())
  steps.bottom > 0 and steps.top % steps.bottom == 0
}

pub spec fn rounded_up(value: Ratio, step: Positive) -> Ratio {
  require value.bottom > 0
  claim result.bottom > 0

  value.over(step.value()).ceiling().times(step.value())
}

pub fn round_up(value: Fraction, step: Positive) -> Fraction {
  claim result.value() == rounded_up(value.value(), step)

  // The result is on a step, is never below the value, and is less than a whole step above it.
  claim is_on_step(result.value(), step)
  claim value.value().at_most(result.value())
  claim not value.value().plus(step.value()).at_most(result.value())

  // A value that's already on a step stays there.
  claim if is_on_step(value.value(), step) { result.value().equals(value.value()) }

  proof less_than_a_step_above(value.value(), step.value())
  value.over(step).ceiling().times(step)
}

proof fn less_than_a_step_above(value: Ratio, step: Ratio) {
  require value.bottom > 0, step.top > 0, step.bottom > 0
  claim not value.plus(step).at_most(value.over(step).ceiling().times(step))
}

pub spec fn rounded_in_order(value: Ratio, steps: [Positive]) -> Ratio {
  require value.bottom > 0
  claim result.bottom > 0

  last = steps.last() else return value
  rounded_up(rounded_in_order(value, steps[..steps.size - 1]), last)
}

// How a value is written, as 1.5 or as 1.50, makes no difference to where it's rounded to.
pub proof fn equals_round_alike(a: Ratio, b: Ratio, step: Positive) {
  require a.bottom > 0, b.bottom > 0, a.equals(b)
  claim rounded_up(a, step) == rounded_up(b, step)

  equal_ceilings(a.over(step.value()), b.over(step.value()))
}

pub proof fn equals_round_alike_in_order(a: Ratio, b: Ratio, steps: [Positive]) {
  require a.bottom > 0, b.bottom > 0, a.equals(b)
  claim rounded_in_order(a, steps).equals(rounded_in_order(b, steps))

  if steps.last() is some(last) {
    earlier = steps[..steps.size - 1]
    equals_round_alike_in_order(a, b, earlier)
    equals_round_alike(rounded_in_order(a, earlier), rounded_in_order(b, earlier), last)
  }
}

// A value from before and after its roundings, since the report shows both.
pub data Rounded { before: Fraction, after: Fraction }

// Whether this is the value, before and after it's rounded to these steps.
pub spec fn Rounded.shows(self, value: Ratio, steps: [Positive]) -> Bool {
  @before.value() == value and @after.value() == rounded_in_order(@before.value(), steps)
}

pub fn Rounded.was_raised(self) -> Bool {
  claim result == not @after.value().at_most(@before.value())

  @after.exceeds(@before)
}

// Rounds up to each step in turn. The order matters: 1.1 becomes 1.5 by 0.4 and then 0.5, but 1.6
// by 0.5 and then 0.4.
pub fn round_in_order(value: Fraction, steps: [Positive]) -> Rounded {
  claim result.before == value
  claim result.after.value() == rounded_in_order(value.value(), steps)
  claim value.value().at_most(result.after.value())

  var after = value
  for at, step in steps {
    invariant after.value() == rounded_in_order(value.value(), steps[..at])

    after = round_up(after, step)
  }

  Rounded { before: value, after }
}
