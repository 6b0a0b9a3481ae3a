// Tells when a surcharge repeats an earlier one, which would charge its parcels twice.
part proofs/repeats

import ./fraction { equals_reduce_alike }
import ./tariff { Adjustment, Condition, Surcharge }

// What tells one surcharge from another. Its fee doesn't.
pub data Identity { name: Text, cases: List<List<Condition>> }

pub fn Identity.of(surcharge: Surcharge) -> Identity {
  Identity { name: surcharge.name, cases: surcharge.cases }
}

// Surcharges with no repeat among them. They're looked up by key, since a tariff may have many
// thousands.
pub type SurchargeSet { pub readonly identities: ProofOnly<List<Identity>>, keys: Set<Key> }
  claim @keys.size == @identities.size
    and every at, key in @keys.keys() { key.is_for(@identities[at]) }
  claim has_no_repeat(@identities)

pub fn SurchargeSet.new() -> SurchargeSet {
  claim result.identities.is_empty()

  SurchargeSet { identities: proof_only([]), keys: Set() }
}

// Returns false, and adds nothing, if it's a repeat.
pub fn SurchargeSet.add(edit self, identity: Identity) -> Bool {
  claim result == every earlier in old @identities { not identity.repeats(earlier) }
  claim @identities == if result { old @identities + [identity] } else { old @identities }

  key = identity.key()
  prove every at, other in @keys.keys() { (key == other) == identity.repeats(@identities[at]) } by {
    keys_match(key, identity, other, @identities[at])
  }

  if not @keys.put(key) { return false }
  @identities = proof_only(@identities + [identity])
  true
}

// An identity in a form that's equal to another's exactly when it repeats it.
type Key { words: List<Text>, cases: List<List<Condition>> }

fn Identity.key(self) -> Key {
  claim result.is_for(self)

  Key {
    words: @name.lower_ascii().words().map(word => Text(word)),
    cases: @cases.map(conditions => conditions.map(condition => reduced(condition))),
  }
}

fn reduced(condition: Condition) -> Condition {
  claim is_reduced(result, condition)

  if condition is :over(measure, number) { :over(measure, number.reduced()) } else { condition }
}

// The rest of this file defines the terms that the claims use.

// Capitals, extra spaces and how a number is written don't count, but the conditions' order does.
pub spec fn Identity.repeats(self, other: Identity) -> Bool {
  @name.bytes.lower_ascii().word_list() == other.name.bytes.lower_ascii().word_list()
    and @cases.size == other.cases.size
    and every at in 0..@cases.size { are_alike(@cases[at], other.cases[at]) }
}

spec fn are_alike(conditions: [Condition], others: [Condition]) -> Bool {
  conditions.size == others.size
    and every at in 0..conditions.size { is_alike(conditions[at], others[at]) }
}

spec fn is_alike(one: Condition, other: Condition) -> Bool {
  match (one, other) {
    (:over(measure, number), :over(other_measure, other_number)) =>
      measure == other_measure and number.value().equals(other_number.value())
    else => one == other
  }
}

// The identity of each surcharge among the adjustments, in order.
pub spec fn adjustment_identities(adjustments: [Adjustment]) -> [Identity] {
  last = adjustments.last() else return []
  earlier = adjustment_identities(adjustments[..adjustments.size - 1])
  if last is :surcharge(surcharge) { earlier + [Identity.of(surcharge)] } else { earlier }
}

pub spec fn has_no_repeat(identities: [Identity]) -> Bool {
  every at, later in identities {
    every earlier in identities[..at] { not later.repeats(earlier) }
  }
}
