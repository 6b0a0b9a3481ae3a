// Chooses the cheapest of several services for a parcel.
import ./fraction { Fraction }
import ./parcel_file { Row }
import ./parcel_header { Needs }
import ./rating { Outcome, Parcel, Price, rate }
import ./tariff { Tariff }

pub data Service { name: Text, tariff: Tariff }

// A service is named by its file, without folders or a final ".tariff".
pub fn service_name(path: Str) -> Text {
  (_, after_folders) = path.cut_last('/')
  (after_folders else path).trim_suffix(".tariff")
}

// Whether each column is required just when some service needs it.
pub spec fn are_needs_of(needs: Needs, services: [Service]) -> Bool {
  needs.zone == (any service in services { service.tariff.chart is none })
    and needs.postcode == (any service in services { service.tariff.chart is not none })
    and needs.marks == any service in services {
      any mark: Text { service.tariff.knows_mark(mark) }
    }
}

pub fn needs_of(services: [Service]) -> Needs {
  claim are_needs_of(result, services)

  Needs {
    zone: services.any(service => service.tariff.chart is none),
    postcode: services.any(service => service.tariff.chart is not none),
    marks: services.any(service => not service.tariff.marks().is_empty()),
  }
}

// What each service makes of a parcel, in the order given, and which of them it goes by. A parcel
// with no winner is refused.
pub data Choice { outcomes: List<Outcome>, winner: Size? }

// What the service at this position would charge, or none if it refuses the parcel.
pub spec fn quote(outcomes: [Outcome], at: Int) -> Fraction? {
  if outcomes.get(at) is some(:priced(price)) { price.bill.total } else { none }
}

// Whether the winner has a price that's below any before it, and no more than any after it. There
// may be no winner only if there's no price.
spec fn is_cheapest(winner: Size?, outcomes: [Outcome]) -> Bool {
  won = winner else return every outcome in outcomes { outcome is :refused(_) }
  paid = quote(outcomes, won) else return false
  every at, outcome in outcomes {
    if outcome is :priced(other) {
      paid.value().at_most(other.bill.total.value())
        and if at < won { not other.bill.total.value().at_most(paid.value()) }
    }
  }
}

pub fn choose(services: [Service], parcel: Parcel) -> Choice {
  // Each service gives just the price or the reason that it would give alone.
  claim result.outcomes.size == services.size
  claim every at, service in services { result.outcomes[at] == rate(service.tariff, parcel) }

  claim is_cheapest(result.winner, result.outcomes)

  outcomes = services.map(service => rate(service.tariff, parcel))
  winner = cheapest(outcomes)
  Choice { outcomes, winner }
}

pub spec fn is_choice_for(choice: Choice, services: [Service], row: Row) -> Bool {
  :parcel(parcel) = row.contents else return choice.winner is none
  choice == choose(services, parcel)
}

// A row that can't be read is offered to no service.
pub fn choose_for_row(services: [Service], row: Row) -> Choice {
  claim is_choice_for(result, services, row)

  match row.contents {
    :parcel(parcel) => choose(services, parcel)
    :unreadable(_) => Choice { outcomes: [], winner: none }
  }
}

fn cheapest(outcomes: [Outcome]) -> Size? {
  claim is_cheapest(result, outcomes)

  var winner: Size? = none
  for at, outcome in outcomes {
    // The winner is the cheapest of the services so far.
    invariant is_cheapest(winner, outcomes[..at])

    :priced(price) = outcome else continue
    if winner is some(best) and not price_at(outcomes, best).bill.total.exceeds(price.bill.total) {
      continue
    }

    winner = at
  }

  winner
}

pub fn price_at(outcomes: [Outcome], winner: Size) -> read Price {
  :priced(price) = outcomes[winner] else panic("a winner has a price")
  price
}
