// Short ways for tests to write numbers.
import ./fraction { Fraction, Positive }

pub fn number(text: Str) -> Fraction { Fraction.read(text) else panic("a test's number is valid") }

pub fn positive(text: Str) -> Positive { number(text) }
