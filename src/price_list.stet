// Lists each parcel's price or refusal on one line of CSV, in the report's words.
import printf { replace_control_chars }
import ./csv_line { csv_line, is_line_of }
import ./parcel_file { Row }
import ./phrases { lines_text, money, refusal_text }
import ./rating { Outcome, Parcel, rate }
import ./services { Service, choose, price_at }
import ./totals { postage_for, refused_count }

const headings: List<Text> = ["id", "source", "service", "zone", "postage", "reason"]

// What the list says of a parcel, after its id and its source.
type Verdict = priced(service: Text, zone: Text, postage: Text) | refused(reason: Text)

// Passes `print` the header, and then each row's line. Returns how many rows were refused.
pub fn write_list<E>(services: [Service], rows: [Row], print: fn([u8]) fails E) -> Int {
  claim if succeeds { result == refused_count(services, rows) }

  var refused = 0
  print(header_line())
  for row in rows {
    listing = listing_for(services, row)
    if listing.is_refused { refused += 1 }
    print(listing.line)
  }

  refused
}

pub fn header_line() -> Text { csv_line(headings) }

// A row's line in the list.
pub data Listing { line: Text, is_refused: Bool }

pub fn listing_for(services: [Service], row: Row) -> Listing {
  // A row is refused just when the report counts it as refused.
  claim result.is_refused == (postage_for(services, row, :any_service) is none)

  // Whatever is in its id or its reason, it's one line, and reads back as its six cells.
  claim is_line_of(
    result.line,
    cells_for(row, verdict_on(services, row)).map(cell => replace_control_chars(cell)),
  )

  verdict = verdict_on(services, row)
  Listing { line: csv_line(cells_for(row, verdict)), is_refused: verdict is :refused(_) }
}

fn cells_for(row: Row, verdict: Verdict) -> List<Text> {
  claim result.size == 6

  match verdict {
    :priced(service, zone, postage) => [row.id, lines_text(row), service, zone, postage, ""]
    :refused(reason) => [row.id, lines_text(row), "", "", "", reason]
  }
}

fn verdict_on(services: [Service], row: Row) -> Verdict {
  // The service is the one that the report counts the parcel under, with its own zone and total.
  claim if result is :priced(name, zone, postage) {
    row.contents is :parcel(parcel) and any at, service in services {
      postage_for(services, row, :service(at)) is some(total)
        and rate(service.tariff, parcel) is :priced(price)
        and name == service.name
        and zone == price.zone
        and postage == money(total)
    }
  }

  // The reason is the row's own mistake, or else each service's in order.
  claim if result is :refused(reason) {
    match row.contents {
      :unreadable(mistake) => reason == mistake
      :parcel(parcel) => joins_reasons(reason, services, parcel)
    }
  }

  match row.contents {
    :unreadable(reason) => :refused(reason)
    :parcel(parcel) => {
      choice = choose(services, parcel)
      winner = choice.winner else return :refused(joined_reasons(services, parcel, choice.outcomes))
      price = price_at(choice.outcomes, winner)
      :priced(services[winner].name, price.zone, money(price.bill.total))
    }
  }
}

// Whether each text is the reason that the service at its position would give alone.
spec fn are_reasons(texts: [Text], services: [Service], parcel: Parcel) -> Bool {
  texts.size <= services.size and every at, text in texts {
    label = if services.size > 1 { services[at].name.bytes + ": " } else { [] }
    rate(services[at].tariff, parcel) is :refused(refusal)
      and text == label + refusal_text(services[at].tariff, parcel, refusal).bytes
  }
}

spec fn joins_reasons(text: Text, services: [Service], parcel: Parcel) -> Bool {
  any reasons: List<Text> {
    reasons.size == services.size
      and are_reasons(reasons, services, parcel)
      and text == reasons.join("; ")
  }
}

// As in the report, a reason has its service's name only if there are several services.
fn joined_reasons(services: [Service], parcel: Parcel, outcomes: [Outcome]) -> Text {
  proved require outcomes.size == services.size
  proved require every at, service in services { outcomes[at] == rate(service.tariff, parcel) }
  claim joins_reasons(result, services, parcel)

  var reasons = List<Text>()
  for at, service in services {
    invariant reasons.size == at and are_reasons(reasons, services, parcel)

    :refused(refusal) = outcomes[at] else panic("with no winner, every service has refused")
    reason = refusal_text(service.tariff, parcel, refusal)
    reasons.push(if services.size > 1 { "{service.name}: {reason}" } else { reason })
  }

  reasons.join("; ")
}
