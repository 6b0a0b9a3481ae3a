// Why the totals stay right, and go on adding up, as each row is counted.
part of totals

// What's added to one of the tallies is added to their sum.
proof fn sum_grows_alike(before: [Tally], after: [Tally], at: Int, postage: Fraction) {
  require 0 <= at < before.size, after == before.with_item_at(at, after.get(at) else before[at])
  require after[at].adds_to(before[at], postage)
  claim summed_postage(after).equals(postage.value().plus(summed_postage(before)))

  last = before.size - 1
  if at < last {
    sum_grows_alike(before[..last], after[..last], at, postage)
    adding_to_either(
      after[last].postage.value(),
      summed_postage(before[..last]),
      summed_postage(after[..last]),
      postage.value(),
    )
  } else {
    adding_to_either(
      summed_postage(before[..last]),
      before[last].postage.value(),
      after[last].postage.value(),
      postage.value(),
    )
  }
}

// Counting one more row keeps the tally right.
pub proof fn tallies_one_more(
  before: Totals,
  after: Totals,
  services: [Service],
  rows: [Row],
  choice: Choice,
) {
  require rows.size > 0, before.tallies(services, rows[..rows.size - 1])
  require is_choice_for(choice, services, rows[rows.size - 1]), after.adds_to(before, choice)
  claim after.tallies(services, rows)

  // The last line's tally takes in the new row.
  covers_one_more(before.all, after.all, services, rows, :any_service)

  // Each service's tally stays right for the same reason as the last line's.
  prove every at, tally in after.by_service { tally.covers(services, rows, :service(at)) } by {
    covers_one_more(before.by_service[at], tally, services, rows, :service(at))
  }
}

proof fn covers_one_more(
  before: Tally,
  after: Tally,
  services: [Service],
  rows: [Row],
  scope: Scope,
) {
  require rows.size > 0, before.covers(services, rows[..rows.size - 1], scope)
  require after.adds_to(before, postage_for(services, rows[rows.size - 1], scope))
  claim after.covers(services, rows, scope)

  if postage_for(services, rows[rows.size - 1], scope) is some(postage) {
    earlier = grand_total(services, rows[..rows.size - 1], scope)
    equal_in_sum(after.postage.value(), postage.value(), before.postage.value(), earlier)
  }
}
