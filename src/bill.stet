// The itemized charges for one parcel. Only this module can change a total, and it adds an item
// whenever it does.
import ./fraction { Fraction, Positive, Ratio, adding_never_lowers, equal_in_sum }
import ./rounding { Rounded, round_in_order, round_up, rounded_in_order, rounded_up }

pub type Reason = base_rate | surcharge(name: Text, share: Share?) | total_rounded(step: Positive)

// How a surcharge that's a percentage was worked out.
pub data Share { percent: Fraction, basis: Fraction }

// What's charged is `amount.after`.
pub data Item { reason: Reason, amount: Rounded }

spec fn sum_of(items: [Item]) -> Ratio {
  claim result.bottom > 0

  last = items.last() else return Ratio { top: 0, bottom: 1 }
  last.amount.after.value().plus(sum_of(items[..items.size - 1]))
}

pub type Bill { pub readonly items: List<Item>, pub readonly total: Fraction }
  // The items add up to the total.
  claim @total.value().equals(sum_of(@items))

pub fn Bill.new() -> Bill {
  claim result.items.is_empty() and result.total.is_zero()

  Bill { items: [], total: Fraction.whole(0) }
}

// Rounds the amount up to each of its own steps, and then adds it.
pub fn Bill.charge(edit self, reason: Reason, amount: Fraction, steps: [Positive]) {
  claim @total.value().equals(rounded_in_order(amount.value(), steps).plus((old @total).value()))
  claim (old @total).value().at_most(@total.value()) and amount.value().at_most(@total.value())
  claim @items.last() is some(item)
    and @items == old @items + [item]
    and item.reason == reason
    and item.amount.shows(amount.value(), steps)

  rounded = round_in_order(amount, steps)
  total = rounded.after.plus(@total)
  proof adding_never_lowers(total.value(), @total.value(), rounded.after.value())
  proof equal_in_sum(total.value(), rounded.after.value(), @total.value(), sum_of(@items))
  @items.push(Item { reason, amount: rounded })
  @total = total
}

// Rounds the total so far up to the step. What that adds becomes an item.
pub fn Bill.round_total(edit self, step: Positive) {
  claim @total.value() == rounded_up((old @total).value(), step)
  claim (old @total).value().at_most(@total.value())
  claim @items.last() is some(item)
    and @items == old @items + [item]
    and item.reason == :total_rounded(step)
    and item.amount.before == item.amount.after
    and @total.value().equals(item.amount.after.value().plus((old @total).value()))

  total = round_up(@total, step)
  added = total.minus(@total)
  proof equal_in_sum(total.value(), added.value(), @total.value(), sum_of(@items))
  @items.push(Item {
    reason: :total_rounded(step),
    amount: Rounded { before: added, after: added },
  })

  @total = total
}
