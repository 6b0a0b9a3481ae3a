// Counts the parcels and adds up their postage, for the report's summary.
part proofs/totals

import ./fraction { Fraction, Ratio, adding_to_either, equal_in_sum }
import ./parcel_file { Row }
import ./services { Choice, Service, choose, is_choice_for, price_at, quote }

// A number of priced parcels, and what they cost in all.
pub type Tally { pub readonly priced: Int = 0, pub readonly postage: Fraction = Fraction.whole(0) }

fn Tally.add(edit self, postage: Fraction) {
  claim @adds_to(old self, postage)

  @priced += 1
  @postage = @postage.plus(postage)
}

// The tally of the rows so far, and of those that each service has won.
pub type Totals {
  pub readonly all: Tally = Tally {},
  pub readonly refused: Int = 0,
  pub readonly by_service: List<Tally>,
}
  // The services' counts and postage add up to the last line's.
  claim @all.priced == @by_service.sum(tally => tally.priced)
  claim @all.postage.value().equals(summed_postage(@by_service))

pub fn Totals.new(services: [Service]) -> Totals {
  claim result.tallies(services, [])

  Totals { by_service: List.filled(services.size, Tally {}) }
}

// Counts one row, as priced or as refused.
pub fn Totals.add(edit self, choice: Choice) {
  claim @adds_to(old self, choice)

  if choice.winner is some(winner) {
    @count_priced(winner, price_at(choice.outcomes, winner).bill.total)
  } else {
    @refused += 1
  }
}

fn Totals.count_priced(edit self, winner: Size, postage: Fraction) {
  spec before = self
  @all.add(postage)
  @by_service[winner].add(postage)
  proof sum_grows_alike(before.by_service, @by_service, winner, postage)
  proof equal_in_sum(
    @all.postage.value(),
    postage.value(),
    before.all.postage.value(),
    summed_postage(before.by_service),
  )
}

spec fn summed_postage(tallies: [Tally]) -> Ratio {
  claim result.bottom > 0
  claim if every tally in tallies { tally.postage.value().top == 0 } { result.top == 0 }

  last = tallies.last() else return Ratio { top: 0, bottom: 1 }
  last.postage.value().plus(summed_postage(tallies[..tallies.size - 1]))
}

// Which of the priced parcels a tally is for: all of them, or those that go by one service.
pub spec type Scope = any_service | service(at: Int)

// What the parcel costs, or none if it's refused or its service is outside the scope.
spec fn postage_in(choice: Choice, scope: Scope) -> Fraction? {
  winner = try choice.winner
  if scope is :service(at) and at != winner { none } else { quote(choice.outcomes, winner) }
}

// The same for a row, which has no price if it can't be read.
pub spec fn postage_for(services: [Service], row: Row, scope: Scope) -> Fraction? {
  :parcel(parcel) = row.contents else return none
  postage_in(choose(services, parcel), scope)
}

spec fn grand_total(services: [Service], rows: [Row], scope: Scope) -> Ratio {
  claim result.bottom > 0

  last = rows.last() else return Ratio { top: 0, bottom: 1 }
  earlier = grand_total(services, rows[..rows.size - 1], scope)
  postage = postage_for(services, last, scope) else return earlier
  postage.value().plus(earlier)
}

pub spec fn refused_count(services: [Service], rows: [Row]) -> Int {
  rows.count(row => postage_for(services, row, :any_service) is none)
}

spec fn Tally.covers(self, services: [Service], rows: [Row], scope: Scope) -> Bool {
  @priced == rows.count(row => postage_for(services, row, scope) is not none)
    and @postage.value().equals(grand_total(services, rows, scope))
}

// Whether each of the rows is counted once, and the total is the sum of their prices, and each
// service has just the parcels that go by it.
pub spec fn Totals.tallies(self, services: [Service], rows: [Row]) -> Bool {
  @refused == refused_count(services, rows)
    and @all.priced + @refused == rows.size
    and @all.covers(services, rows, :any_service)
    and @by_service.size == services.size
    and every at, tally in @by_service { tally.covers(services, rows, :service(at)) }
}

// A price adds to the tally, and a refusal adds nothing.
spec fn Tally.adds_to(self, before: Tally, postage: Fraction?) -> Bool {
  amount = postage else return self == before
  @priced == before.priced + 1
    and @postage.value().equals(amount.value().plus(before.postage.value()))
}

pub spec fn Totals.adds_to(self, before: Totals, choice: Choice) -> Bool {
  @refused == before.refused + (if postage_in(choice, :any_service) is none { 1 } else { 0 })
    and @all.adds_to(before.all, postage_in(choice, :any_service))
    and @by_service.size == before.by_service.size
    and every at, tally in @by_service {
      tally.adds_to(before.by_service[at], postage_in(choice, :service(at)))
    }
}
