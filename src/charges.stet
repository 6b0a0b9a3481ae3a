// Builds a parcel's bill from its base rate, taking the tariff's surcharges and roundings in order.
import ./bill { Bill, Share }
import ./fraction { Fraction }
import ./tariff { Adjustment, Condition, Measure, Surcharge, Tariff }

// What a surcharge's conditions can ask about a parcel. Its measures are the rounded ones.
pub data Facts {
  marks: List<Text>,
  zone: Text,
  length: Fraction,
  length_plus_girth: Fraction,
  actual_weight: Fraction,
  billable_weight: Fraction,
}

fn Facts.measure(self, measure: Measure) -> Fraction {
  match measure {
    :length => @length
    :length_plus_girth => @length_plus_girth
    :actual_weight => @actual_weight
    :billable_weight => @billable_weight
  }
}

fn Facts.meet(self, condition: Condition) -> Bool {
  match condition {
    :marked(mark) => @marks.has(mark)
    :in_zone(zone) => @zone == zone
    :over(measure, threshold) => @measure(measure).exceeds(threshold)
  }
}

fn Facts.incur(self, surcharge: Surcharge) -> Bool {
  surcharge.cases.any(conditions => conditions.all(condition => @meet(condition)))
}

pub fn bill_for(tariff: Tariff, rate: Fraction, facts: Facts) -> Bill {
  var bill = Bill.new()
  bill.charge(:base_rate, rate, tariff.base_rate_steps)
  base_rate = bill.total
  for adjustment in tariff.adjustments { adjust(edit bill, adjustment, base_rate, facts) }
  bill
}

fn adjust(edit bill: Bill, adjustment: Adjustment, base_rate: Fraction, facts: Facts) {
  match adjustment {
    :surcharge(surcharge) => if facts.incur(surcharge) {
      add_surcharge(edit bill, surcharge, base_rate)
    }
    :round_total(step) => bill.round_total(step)
  }
}

fn add_surcharge(edit bill: Bill, surcharge: Surcharge, base_rate: Fraction) {
  match surcharge.fee {
    :flat(amount) => bill.charge(:surcharge(surcharge.name, none), amount, surcharge.steps)
    :percent(percent, taken_of) => {
      basis = match taken_of {
        :base_rate => base_rate
        :total => bill.total
      }

      amount = basis.times(percent).over(Fraction.whole(100))
      bill.charge(:surcharge(surcharge.name, Share { percent, basis }), amount, surcharge.steps)
    }
  }
}
