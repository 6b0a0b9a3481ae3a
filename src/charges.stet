// Builds a parcel's bill from its base rate, taking the tariff's surcharges and roundings in order.
import ./bill { Bill, Share }
import ./fraction { Fraction }
import ./tariff { Adjustment, Surcharge, Tariff }

pub fn bill_for(tariff: Tariff, rate: Fraction) -> Bill {
  var bill = Bill.new()
  bill.charge(:base_rate, rate, tariff.base_rate_steps)
  base_rate = bill.total
  for adjustment in tariff.adjustments { adjust(edit bill, adjustment, base_rate) }
  bill
}

fn adjust(edit bill: Bill, adjustment: Adjustment, base_rate: Fraction) {
  match adjustment {
    :surcharge(surcharge) => add_surcharge(edit bill, surcharge, base_rate)
    :round_total(step) => bill.round_total(step)
  }
}

fn add_surcharge(edit bill: Bill, surcharge: Surcharge, base_rate: Fraction) {
  match surcharge.fee {
    :flat(amount) => bill.charge(:surcharge(surcharge.name, none), amount, surcharge.steps)
    :percent(percent, taken_of) => {
      basis = match taken_of {
        :base_rate => base_rate
        :total => bill.total
      }

      amount = basis.times(percent).over(Fraction.whole(100))
      bill.charge(:surcharge(surcharge.name, Share { percent, basis }), amount, surcharge.steps)
    }
  }
}
