// A tariff's chart, which gives a zone for each postcode that it covers.
import sorted

// The prefixes from `low` to `high`, which are equally long. They're kept as text, since a leading
// zero counts, and equally long digits compare as their numbers do. A single prefix is both ends.
pub data Entry { low: Text, high: Text, zone: Text }
  where 0 < low.size == high.size and low <= high and not zone.is_empty()

pub fn Entry.text(self) -> Text {
  if @low == @high { @low } else { "{@low}-{@high}" }
}

pub spec fn are_digits(text: [u8]) -> Bool {
  every digit in text { '0' <= digit <= '9' }
}

pub fn is_digits(text: Str) -> Bool {
  claim result == are_digits(text)

  text.bytes.all(byte => byte.is_digit())
}

spec fn Entry.meets(self, low: [u8], high: [u8]) -> Bool {
  @low.size == low.size and not high.less(@low) and not @high.bytes.less(low)
}

pub spec fn Entry.overlaps(self, other: Entry) -> Bool { @meets(other.low, other.high) }

// Whether the digits start with one of the entry's prefixes.
pub spec fn Entry.matches(self, digits: [u8]) -> Bool {
  @low.size <= digits.size and @meets(digits[..@low.size], digits[..@low.size])
}

// Whether a postcode of one of the lengths has room for the entry's prefixes.
pub spec fn Entry.fits_in(self, lengths: [Int]) -> Bool {
  any length in lengths { @low.size <= length }
}

// `lengths` are those that a postcode may have, and `entries` are in the order written.
pub type Chart {
  pub readonly lengths: List<Int>,
  pub readonly entries: ProofOnly<List<Entry>>,
  by_end: sorted.SortedMap<(Int, Text), Entry>,  // by their length, and then their high end
}
  claim @by_end.is_valid()
  claim every kept in @by_end.entries() {
    kept.key == (kept.value.low.size, kept.value.high) and @entries.has(kept.value)
  }
  claim every entry in @entries { @by_end.get((entry.low.size, entry.high)) == some(entry) }
  // No two entries overlap, so a postcode never has two longest matches.
  claim every one in @entries {
    every other in @entries { one == other or not one.overlaps(other) }
  }
  // No entry is too long to match a postcode, which would leave its postcodes to a shorter one.
  claim every entry in @entries { entry.fits_in(@lengths) }

pub Chart is Equal {
  fn equals(self, other: Chart) -> Bool {
    @lengths == other.lengths and @by_end.values() == other.by_end.values()
  }
}

pub fn Chart.new(lengths: [Int]) -> Chart {
  claim result.lengths == lengths and result.entries.is_empty()

  Chart { lengths, entries: proof_only([]), by_end: sorted.SortedMap.new() }
}

pub fn Chart.is_empty(self) -> Bool {
  claim result == @entries.is_empty()

  @by_end.is_empty()
}

// Finds an entry that has one of the prefixes from `low` to `high`.
fn Chart.entry_in(self, low: Str, high: Str) -> read Entry? {
  claim if result is some(entry) { @entries.has(entry) and entry.meets(low, high) }
  claim if result is none {
    every entry in @entries { not entry.meets(low, high) }
  }

  // Entries don't overlap, so of those that end at `low` or above, this one also starts first.
  next = try @by_end.iter().at_least((low.size, Text(low))).first()
  if next.value.low.size == low.size and next.value.low <= high { next.value } else { none }
}

pub type Misfit = too_long | overlap(earlier: Entry)

pub fn Chart.add(edit self, entry: Entry) {
  claim succeeds
    == (entry.fits_in(@lengths) and every earlier in old @entries { not earlier.overlaps(entry) })
  claim @entries == if succeeds { old @entries + [entry] } else { old @entries }
  claim @lengths == old @lengths

  if @lengths.all(length => length < entry.low.size) { fail Misfit.too_long }
  if @entry_in(entry.low, entry.high) is some(earlier) { fail Misfit.overlap(earlier) }
  _ = @by_end.put((entry.low.size, entry.high), entry)
  @entries = proof_only(@entries + [entry])
}

// Spaces and hyphens don't count, and nothing else is dropped or added.
pub spec fn bare(postcode: [u8]) -> [u8] { postcode.filter(byte => byte != ' ' and byte != '-') }

pub spec fn Chart.covers(self, digits: [u8]) -> Bool {
  are_digits(digits)
    and (any length in @lengths { length == digits.size })
    and any entry in @entries { entry.matches(digits) }
}

// Whether a longest entry that matches the digits has this zone.
pub spec fn Chart.gives(self, digits: [u8], zone: [u8]) -> Bool {
  any entry in @entries {
    entry.matches(digits) and entry.zone == zone and every other in @entries {
      if other.matches(digits) { other == entry or other.low.size < entry.low.size }
    }
  }
}

pub fn Chart.zone_for(self, postcode: Str) -> Text? {
  claim (result is not none) == @covers(bare(postcode))
  claim if result is some(zone) { @gives(bare(postcode), zone) }

  digits = try postcode.bytes.filter(byte => byte != ' ' and byte != '-').into_text()
  if not is_digits(digits) or not @lengths.has(digits.size) { return none }
  for size in reverse 1..digits.size + 1 {
    invariant every entry in @entries { entry.low.size < size or not entry.matches(digits) }

    prefix = digits[..size]
    if @entry_in(prefix, prefix) is some(entry) { return entry.zone }
  }

  none
}
