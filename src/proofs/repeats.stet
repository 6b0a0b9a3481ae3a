// Why two surcharges have equal keys exactly when one repeats the other.
part of repeats

spec fn Key.is_for(self, identity: Identity) -> Bool {
  @words == identity.name.bytes.lower_ascii().word_list()
    and @cases.size == identity.cases.size
    and every at in 0..@cases.size { are_reduced(@cases[at], identity.cases[at]) }
}

spec fn are_reduced(conditions: [Condition], written: [Condition]) -> Bool {
  conditions.size == written.size
    and every at in 0..written.size { is_reduced(conditions[at], written[at]) }
}

spec fn is_reduced(condition: Condition, written: Condition) -> Bool {
  :over(measure, number) = written else return condition == written
  condition is :over(same, lowest)
    and same == measure
    and lowest.value() == number.value().reduced()
}

proof fn keys_match(key: Key, one: Identity, other_key: Key, other: Identity) {
  require key.is_for(one), other_key.is_for(other)
  claim (key == other_key) == one.repeats(other)

  prove every at in 0..min(one.cases.size, other.cases.size) {
    (key.cases[at] == other_key.cases[at]) == are_alike(one.cases[at], other.cases[at])
  } by {
    cases_match(key.cases[at], one.cases[at], other_key.cases[at], other.cases[at])
  }
}

proof fn cases_match(
  key: [Condition],
  one: [Condition],
  other_key: [Condition],
  other: [Condition],
) {
  require are_reduced(key, one), are_reduced(other_key, other)
  claim (key == other_key) == are_alike(one, other)

  prove every at in 0..min(one.size, other.size) {
    (key[at] == other_key[at]) == is_alike(one[at], other[at])
  } by {
    conditions_match(key[at], one[at], other_key[at], other[at])
  }
}

proof fn conditions_match(key: Condition, one: Condition, other_key: Condition, other: Condition) {
  require is_reduced(key, one), is_reduced(other_key, other)
  claim (key == other_key) == is_alike(one, other)

  if (one, other, key, other_key)
      is (:over(_, a), :over(_, b), :over(_, reduced_a), :over(_, reduced_b)) {
    equals_reduce_alike(a, b, reduced_a, reduced_b)
  }
}
