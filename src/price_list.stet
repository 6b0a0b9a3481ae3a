// Lists each parcel's price or refusal on one line of CSV, in the report's words.
import ./csv_line { csv_line }
import ./parcel_file { Row }
import ./rating { Outcome, Parcel }
import ./report { lines_text, money, refusal_text }
import ./services { Service, choose, price_at }

const headings: List<Text> = ["id", "source", "service", "zone", "postage", "reason"]

// What the list says of a parcel, after its id and its source.
type Verdict = priced(service: Text, zone: Text, postage: Text) | refused(reason: Text)

// Passes `print` the header and then each row's line. Returns how many rows were refused.
pub fn write_list<E>(services: [Service], rows: [Row], print: fn([u8]) fails E) -> Int {
  print(csv_line(headings))
  var refused = 0
  for row in rows {
    verdict = verdict_on(services, row)
    if verdict is :refused(_) { refused += 1 }
    print(csv_line(cells_for(row, verdict)))
  }

  refused
}

fn cells_for(row: Row, verdict: Verdict) -> List<Text> {
  match verdict {
    :priced(service, zone, postage) => [row.id, lines_text(row), service, zone, postage, ""]
    :refused(reason) => [row.id, lines_text(row), "", "", "", reason]
  }
}

fn verdict_on(services: [Service], row: Row) -> Verdict {
  match row.contents {
    :unreadable(reason) => :refused(reason)
    :parcel(parcel) => {
      choice = choose(services, parcel)
      winner = choice.winner else return :refused(joined_reasons(services, parcel, choice.outcomes))
      price = price_at(choice.outcomes, winner)
      :priced(services[winner].name, price.zone, money(price.bill.total))
    }
  }
}

// As in the report, a reason has its service's name only if there are several services.
fn joined_reasons(services: [Service], parcel: Parcel, outcomes: [Outcome]) -> Text {
  var reasons = List<Text>()
  for at, service in services {
    :refused(refusal) = outcomes[at] else panic("with no winner, every service has refused")
    reason = refusal_text(service.tariff, parcel, refusal)
    reasons.push(if services.size > 1 { "{service.name}: {reason}" } else { reason })
  }

  reasons.join("; ")
}
