// Builds a parcel's bill from its base rate, taking the tariff's surcharges and roundings in order.
import ./bill { Bill, Item, Share }
import ./fraction { Fraction, Ratio, at_most_in_turn, equal_in_sum }
import ./rounding {
  Rounded, equals_round_alike, equals_round_alike_in_order, rounded_in_order, rounded_up,
}
import ./tariff { Adjustment, Condition, Fee, Measure, Surcharge, Tariff }

// What a surcharge's conditions can ask about a parcel. Its measures are the rounded ones.
pub data Facts {
  marks: List<Text>,
  zone: Text,
  length: Fraction,
  length_plus_girth: Fraction,
  actual_weight: Fraction,
  billable_weight: Fraction,
}

fn Facts.measure(self, measure: Measure) -> Fraction {
  match measure {
    :length => @length
    :length_plus_girth => @length_plus_girth
    :actual_weight => @actual_weight
    :billable_weight => @billable_weight
  }
}

fn Facts.meet(self, condition: Condition) -> Bool {
  claim result == is_met(condition, self)

  match condition {
    :marked(mark) => @marks.has(mark)
    :in_zone(zone) => @zone == zone
    :over(measure, threshold) => @measure(measure).exceeds(threshold)
  }
}

// What each condition means. A measure that's exactly on its threshold isn't over it.
spec fn is_met(condition: Condition, facts: Facts) -> Bool {
  match condition {
    :marked(mark) => any typed in facts.marks { typed == mark }
    :in_zone(zone) => facts.zone == zone
    :over(:length, limit) => not facts.length.value().at_most(limit.value())
    :over(:length_plus_girth, limit) => not facts.length_plus_girth.value().at_most(limit.value())
    :over(:actual_weight, limit) => not facts.actual_weight.value().at_most(limit.value())
    :over(:billable_weight, limit) => not facts.billable_weight.value().at_most(limit.value())
  }
}

spec fn is_due(surcharge: Surcharge, facts: Facts) -> Bool {
  any conditions in surcharge.cases {
    every condition in conditions { is_met(condition, facts) }
  }
}

fn Facts.incur(self, surcharge: Surcharge) -> Bool {
  claim result == is_due(surcharge, self)

  surcharge.cases.any(conditions => conditions.all(condition => @meet(condition)))
}

// What a fee comes to, before it's rounded.
spec fn fee_amount(fee: Fee, base_rate: Ratio, total: Ratio) -> Ratio {
  hundred = Ratio { top: 100, bottom: 1 }
  match fee {
    :flat(amount) => amount.value()
    :percent(percent, :base_rate) => base_rate.times(percent.value()).over(hundred)
    :percent(percent, :total) => total.times(percent.value()).over(hundred)
  }
}

// The total once each of the adjustments has been made, from first to last.
spec fn total_after(adjustments: [Adjustment], base_rate: Ratio, facts: Facts) -> Ratio {
  require base_rate.bottom > 0
  claim result.bottom > 0

  last = adjustments.last() else return base_rate
  total = total_after(adjustments[..adjustments.size - 1], base_rate, facts)
  match last {
    :round_total(step) => rounded_up(total, step)
    :surcharge(surcharge) if is_due(surcharge, facts) =>
      rounded_in_order(fee_amount(surcharge.fee, base_rate, total), surcharge.steps).plus(total)
    :surcharge(_) => total
  }
}

pub spec fn total_due(tariff: Tariff, rate: Fraction, facts: Facts) -> Ratio {
  total_after(tariff.adjustments, rounded_in_order(rate.value(), tariff.base_rate_steps), facts)
}

// Whether the item has this surcharge's name, working and amount, where `total` is what's above it.
spec fn is_item_for(item: Item, surcharge: Surcharge, base_rate: Ratio, total: Ratio) -> Bool {
  :surcharge(name, share) = item.reason else return false
  Rounded { before, after } = item.amount
  is_share_right = match (surcharge.fee, share) {
    (:flat(_), none) => true
    (:percent(percent, basis), some(shown)) => shown.percent == percent
      and shown.basis.value().equals(if basis is :total { total } else { base_rate })
    else => false
  }

  name == surcharge.name
    and is_share_right
    and before.value().equals(fee_amount(surcharge.fee, base_rate, total))
    and after.value() == rounded_in_order(before.value(), surcharge.steps)
}

// Whether there's an item for each surcharge that's due and for each rounding of the total, in the
// tariff's order, and for nothing else.
spec fn itemizes(items: [Item], adjustments: [Adjustment], base_rate: Ratio, facts: Facts) -> Bool {
  require base_rate.bottom > 0

  last = adjustments.last() else return items.is_empty()
  earlier = adjustments[..adjustments.size - 1]
  if last is :surcharge(surcharge) and not is_due(surcharge, facts) {
    return itemizes(items, earlier, base_rate, facts)
  }

  item = items.last() else return false
  total = total_after(earlier, base_rate, facts)
  is_right = match last {
    :surcharge(surcharge) => is_item_for(item, surcharge, base_rate, total)
    :round_total(step) => item.reason == :total_rounded(step)
      and rounded_up(total, step).equals(item.amount.after.value().plus(total))
  }

  is_right and itemizes(items[..items.size - 1], earlier, base_rate, facts)
}

// Whether the items are the base rate, and then just what the tariff adds to it.
pub spec fn are_items_due(items: [Item], tariff: Tariff, rate: Fraction, facts: Facts) -> Bool {
  first = items.first() else return false
  base_rate = rounded_in_order(rate.value(), tariff.base_rate_steps)
  first.reason == :base_rate
    and first.amount.shows(rate.value(), tariff.base_rate_steps)
    and itemizes(items[1..], tariff.adjustments, base_rate, facts)
}

pub fn bill_for(tariff: Tariff, rate: Fraction, facts: Facts) -> Bill {
  claim result.total.value().equals(total_due(tariff, rate, facts))
  claim are_items_due(result.items, tariff, rate, facts)

  // No order of rules brings a price below the rate in the table.
  claim rate.value().at_most(result.total.value())

  var bill = Bill.new()
  bill.charge(:base_rate, rate, tariff.base_rate_steps)
  base_rate = bill.total
  spec base = rounded_in_order(rate.value(), tariff.base_rate_steps)
  prove base_rate.value().equals(base)
  for at, adjustment in tariff.adjustments {
    // The total is the base rate with the adjustments so far.
    invariant bill.total.value().equals(total_after(tariff.adjustments[..at], base, facts))

    // The items so far are those of the adjustments so far.
    invariant itemizes(bill.items[1..], tariff.adjustments[..at], base, facts)

    // The total is still no less than the table's rate.
    invariant rate.value().at_most(bill.total.value())

    spec before = bill.total.value()
    spec due = total_after(tariff.adjustments[..at], base, facts)
    match adjustment {
      :round_total(step) => {
        bill.round_total(step)
        proof equals_round_alike(before, due, step)
        spec added = bill.items[bill.items.size - 1].amount.after.value()
        proof equal_in_sum(bill.total.value(), added, before, due)
      }
      :surcharge(surcharge) => if facts.incur(surcharge) {
        add_surcharge(edit bill, surcharge, base_rate)
        proof equal_surcharges(bill.total.value(), surcharge, base_rate.value(), base, before, due)
        spec item = bill.items[bill.items.size - 1]
        proof equal_items(item, surcharge, base_rate.value(), base, before, due)
      }
    }

    // No adjustment lowers the total.
    proof at_most_in_turn(rate.value(), before, bill.total.value())
  }

  bill
}

// Adding a surcharge gives the same total, however the base rate and the total before are written.
proof fn equal_surcharges(
  after: Ratio,
  surcharge: Surcharge,
  base: Ratio,
  same_base: Ratio,
  total: Ratio,
  same_total: Ratio,
) {
  require base.bottom > 0, same_base.bottom > 0, total.bottom > 0, same_total.bottom > 0
  require base.equals(same_base), total.equals(same_total)
  require after.equals(
    rounded_in_order(fee_amount(surcharge.fee, base, total), surcharge.steps).plus(total)
  )
  claim after.equals(
    rounded_in_order(fee_amount(surcharge.fee, same_base, same_total), surcharge.steps)
      .plus(same_total)
  )

  fee = fee_amount(surcharge.fee, base, total)
  same_fee = fee_amount(surcharge.fee, same_base, same_total)
  equals_round_alike_in_order(fee, same_fee, surcharge.steps)
}

// The same goes for its item.
proof fn equal_items(
  item: Item,
  surcharge: Surcharge,
  base: Ratio,
  same_base: Ratio,
  total: Ratio,
  same_total: Ratio,
) {
  require base.bottom > 0, same_base.bottom > 0, total.bottom > 0, same_total.bottom > 0
  require base.equals(same_base), total.equals(same_total)
  require is_item_for(item, surcharge, base, total)
  claim is_item_for(item, surcharge, same_base, same_total)
}

fn add_surcharge(edit bill: Bill, surcharge: Surcharge, base_rate: Fraction) {
  spec fee = fee_amount(surcharge.fee, base_rate.value(), (old bill).total.value())
  claim bill.total.value()
    .equals(rounded_in_order(fee, surcharge.steps).plus((old bill.total).value()))
  claim (old bill.total).value().at_most(bill.total.value())
  claim bill.items.last() is some(item)
    and bill.items == old bill.items + [item]
    and is_item_for(item, surcharge, base_rate.value(), (old bill.total).value())

  match surcharge.fee {
    :flat(amount) => bill.charge(:surcharge(surcharge.name, none), amount, surcharge.steps)
    :percent(percent, taken_of) => {
      basis = match taken_of {
        :base_rate => base_rate
        :total => bill.total
      }

      amount = basis.times(percent).over(Fraction.whole(100))
      bill.charge(:surcharge(surcharge.name, Share { percent, basis }), amount, surcharge.steps)
    }
  }
}
