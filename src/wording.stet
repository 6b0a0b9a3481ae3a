// How each rule is worded, as README.md gives it. These go from a rule to its words, the opposite
// way from the code that reads them. All words are in lower case.
import ./chart { Entry, are_digits }
import ./fraction { Fraction }
import ./legible { is_legible }
import ./rules { Rule, Subject }
import ./tariff { Condition, Fee, Measure, is_zone_name }

spec fn subject_words(subject: Subject) -> [[u8]] {
  match subject {
    :sides => ["sides"]
    :actual_weight => ["actual", "weight"]
    :dimensional_weight => ["dimensional", "weight"]
    :billable_weight => ["billable", "weight"]
    :base_rate => ["base", "rate"]
    :surcharge => ["surcharge"]
    :total => ["total"]
  }
}

spec fn measure_words(measure: Measure) -> [[u8]] {
  match measure {
    :length => ["length"]
    :length_plus_girth => ["length", "plus", "girth"]
    :actual_weight => ["actual", "weight"]
    :billable_weight => ["billable", "weight"]
  }
}

// Whether the words are the phrase and then the number.
spec fn say(words: [[u8]], phrase: [[u8]], number: Fraction) -> Bool {
  words.last() is some(last) and words[..words.size - 1] == phrase and number.is_written(last)
}

pub spec fn say_fee(words: [[u8]], fee: Fee) -> Bool {
  match fee {
    :flat(amount) => say(words, [], amount)
    :percent(percent, basis) => words.first() is some(share)
      and share.ends_with("%")
      and percent.is_written(share[..share.size - 1])
      and words[1..] == if basis is :total { ["of", "total"] } else { ["of", "base", "rate"] }
  }
}

pub spec fn says_zone(word: [u8], zone: [u8]) -> Bool {
  is_legible(word) and is_zone_name(zone, word)
}

pub spec fn say_condition(words: [[u8]], condition: Condition) -> Bool {
  match condition {
    :marked(mark) => words == ["marked", mark] and is_legible(mark)
    :in_zone(zone) => words is ["zone", name] and says_zone(name, zone)
    :over(measure, threshold) => say(words, measure_words(measure) + ["over"], threshold)
  }
}

pub spec fn parts_between(words: [[u8]], separator: [u8]) -> [[[u8]]] {
  decreases words.size

  at = words.find_where(word => word == separator) else return [words]
  [words[..at]] + parts_between(words[at + 1..], separator)
}

pub spec fn say_cases(words: [[u8]], cases: [List<Condition>]) -> Bool {
  choices = parts_between(words, "or")
  cases.size == choices.size and every at in 0..cases.size { say_all(choices[at], cases[at]) }
}

pub spec fn say_all(words: [[u8]], conditions: [Condition]) -> Bool {
  parts = parts_between(words, "and")
  conditions.size == parts.size
    and every at in 0..parts.size { say_condition(parts[at], conditions[at]) }
}

// Whether there's a colon here that lacks a digit on one side or the other.
spec fn ends_a_name(text: [u8], at: Int) -> Bool {
  text.get(at) == some(':')
    and not (text.get(at - 1) is some('0'..='9') and text.get(at + 1) is some('0'..='9'))
}

pub spec fn is_name_end(text: [u8], at: Int) -> Bool {
  ends_a_name(text, at) and every earlier in 0..at { not ends_a_name(text, earlier) }
}

// `text` is what follows the word "surcharge".
pub spec fn says_surcharge(text: [u8], name: [u8], fee: Fee, cases: [List<Condition>]) -> Bool {
  any end in 0..text.size {
    is_name_end(text, end)
      and name == text[..end].trim()
      and say_terms(text[end + 1..].lower_ascii().word_list(), fee, cases)
  }
}

spec fn say_terms(words: [[u8]], fee: Fee, cases: [List<Condition>]) -> Bool {
  if words.find_where(word => word == "if") is some(at) {
    say_fee(words[..at], fee) and say_cases(words[at + 1..], cases)
  } else {
    say_fee(words, fee) and cases.size == 1 and cases[0].is_empty()
  }
}

pub spec fn says_length(word: [u8], length: Int) -> Bool {
  are_digits(word) and length == value_of_digits(word, 10) and length > 0
}

pub spec fn says_entry(word: [u8], zone: [u8], entry: Entry) -> Bool {
  says_zone(zone, entry.zone)
    and are_digits(entry.low)
    and are_digits(entry.high)
    and (word == entry.low.bytes + ['-'] + entry.high.bytes or word == entry.low == entry.high)
}

// Whether the line, apart from any comment, is this rule and nothing more.
pub spec fn says(line: [u8], rule: Rule) -> Bool {
  (text, _) = line.cut('#')
  words = text.lower_ascii().word_list()
  match rule {
    :blank => words.is_empty()
    :round(subject, step) => say(words, ["round"] + subject_words(subject) + ["up", "to"], step)
    :size_limit(limit) => say(words, ["size", "limit"], limit)
    :divisor(divisor) => say(words, ["divisor"], divisor)
    :zones(names) => words.size == 1 + names.size
      and words[0] == "zones"
      and every at in 0..names.size { says_zone(words[1 + at], names[at]) }
    :band(up_to, rates) => words.size == 3 + rates.size
      and say(words[..3], ["up", "to"], up_to)
      and every at in 0..rates.size { rates[at].is_written(words[3 + at]) }
    :surcharge(name, fee, cases) => words.first() == some("surcharge")
      and says_surcharge(
        text.trim().slice("surcharge".size, text.trim().size) else [],
        name,
        fee,
        cases,
      )
    :postcode_digits(lengths) => words is ["postcode", "digits", _, ..]
      and words.size == 2 + lengths.size
      and every at in 0..lengths.size { says_length(words[2 + at], lengths[at]) }
    :entries(entries) => words is ["zone", zone, "for", _, ..]
      and words.size == 3 + entries.size
      and every at in 0..entries.size { says_entry(words[3 + at], zone, entries[at]) }
  }
}
