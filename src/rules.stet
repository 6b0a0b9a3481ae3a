// What each line of a tariff file says, before it's put in its place.
import ./fraction { Fraction, Positive }
import ./tariff { Condition, Fee }

pub type Rule =
  | blank
  | round(Subject, step: Positive)
  | size_limit(Positive)
  | divisor(Positive)
  | zones(names: List<Text>)
  | band(up_to: Positive, rates: List<Fraction>)
  | surcharge(name: Text, Fee, cases: List<List<Condition>>)

// What a `round` line rounds.
pub type Subject =
  | sides
  | actual_weight
  | dimensional_weight
  | billable_weight
  | base_rate
  | surcharge
  | total

// What's wrong with a line, in its wording or in its place.
pub data Mistake { message: Text }

pub fn reject(message: Str) -> never { fail Mistake { message } }
