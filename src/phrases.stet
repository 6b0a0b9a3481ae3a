// The wording that the report and the list share.
import ./fraction { Fraction }
import ./parcel_file { Row }
import ./rating { Measurement, Parcel, Refusal }
import ./tariff { Tariff }

// Any fraction of a cent is shown, since only the tariff may round it away.
pub fn money(amount: Fraction) -> Text { amount.text(min_places: 2) }

// Stray quotes can join rows, and the last line is the clerk's only sign of that.
pub fn lines_text(row: Row) -> Text {
  if row.last_line == row.line { "line {row.line}" } else { "lines {row.line}-{row.last_line}" }
}

pub fn refusal_text(tariff: Tariff, parcel: Parcel, refusal: Refusal) -> Text {
  match refusal {
    :blank_zone => "the zone is blank"
    :too_big(size) =>
      "too big: length + girth is {size_text(size)}, over the limit of {tariff.size.limit.text()}"
    :unknown_mark(mark) => "the tariff has no surcharge for the mark \"{mark}\""
    :unknown_postcode => "the tariff has no zone for the postcode \"{parcel.postcode}\""
    :unknown_zone(zone) => "the tariff has no zone {zone}"
    :too_heavy(billable) =>
      "too heavy: the tariff has no rate for a billable weight of {billable.text()}"
  }
}

pub fn size_text(size: Measurement) -> Text {
  "{size.length_plus_girth.text()} ({size.sides.text()})"
}
