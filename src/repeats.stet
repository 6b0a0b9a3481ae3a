// Tells when a surcharge repeats an earlier one, which would charge its parcels twice.
import ./tariff { Adjustment, Condition }

// What tells one surcharge from another. Its fee doesn't.
pub data Identity { name: Text, cases: List<List<Condition>> }

// Capitals, extra spaces and how a number is written don't count, but the conditions' order does.
pub spec fn Identity.repeats(self, other: Identity) -> Bool {
  @name.bytes.lower_ascii().word_list() == other.name.bytes.lower_ascii().word_list()
    and @cases.size == other.cases.size
    and every at in 0..@cases.size { are_alike(@cases[at], other.cases[at]) }
}

spec fn are_alike(conditions: [Condition], others: [Condition]) -> Bool {
  conditions.size == others.size
    and every at in 0..conditions.size { is_alike(conditions[at], others[at]) }
}

spec fn is_alike(one: Condition, other: Condition) -> Bool {
  match (one, other) {
    (:over(measure, number), :over(other_measure, other_number)) =>
      measure == other_measure and number.value().equals(other_number.value())
    else => one == other
  }
}

pub spec fn identities_of(adjustments: [Adjustment]) -> [Identity] {
  last = adjustments.last() else return []
  earlier = identities_of(adjustments[..adjustments.size - 1])
  :surcharge(surcharge) = last else return earlier
  earlier + [Identity { name: surcharge.name, cases: surcharge.cases }]
}

pub spec fn has_no_repeat(identities: [Identity]) -> Bool {
  every at, later in identities {
    every earlier in identities[..at] { not later.repeats(earlier) }
  }
}
