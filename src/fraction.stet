// Exact fractions, for the places where two lines on the map cross.

// A fraction isn't kept in its lowest terms, so compare two with `equals`, and not with `==`.
pub data Fraction { numerator: i128, denominator: i128 } where denominator > 0

pub fn whole(number: Int) -> Fraction { Fraction { numerator: number, denominator: 1 } }

pub fn ratio(numerator: i128, denominator: i128) -> Fraction {
  require denominator != 0

  Fraction { numerator: numerator * denominator.sign(), denominator: denominator.abs() }
}

// Where multiplying across would overflow, this compares the whole parts, and then what's left
// turned upside down, as in Euclid's algorithm.
pub fn Fraction.is_less(self, other: Fraction) -> Bool {
  claim result == (@numerator * other.denominator < other.numerator * @denominator)
  claim terminates
  decreases @denominator + other.denominator

  if @numerator.checked_mul(other.denominator) is some(left)
      and other.numerator.checked_mul(@denominator) is some(right) {
    return left < right
  }

  units = @numerator.floor_div(@denominator)
  rest = @numerator.floor_mod(@denominator)
  other_units = other.numerator.floor_div(other.denominator)
  other_rest = other.numerator.floor_mod(other.denominator)
  proof mixed_numbers_compare(self, units, rest, other, other_units, other_rest)
  if units != other_units { return units < other_units }
  if rest == 0 or other_rest == 0 { return rest < other_rest }

  inverted = Fraction { numerator: @denominator, denominator: rest }
  other_inverted = Fraction { numerator: other.denominator, denominator: other_rest }

  // allow(deep-input): on 128 bits, Euclid's algorithm takes fewer than 200 steps
  other_inverted.is_less(inverted)
}

proof fn mixed_numbers_compare(
  a: Fraction,
  a_units: Int,
  a_rest: Int,
  b: Fraction,
  b_units: Int,
  b_rest: Int,
) {
  require a.numerator == a_units * a.denominator + a_rest and 0 <= a_rest < a.denominator
  require b.numerator == b_units * b.denominator + b_rest and 0 <= b_rest < b.denominator

  claim (a.numerator * b.denominator < b.numerator * a.denominator)
    == if a_units == b_units {
      a_rest * b.denominator < b_rest * a.denominator
    } else {
      a_units < b_units
    }
}

pub fn Fraction.equals(self, other: Fraction) -> Bool {
  not @is_less(other) and not other.is_less(self)
}

pub fn lesser(a: Fraction, b: Fraction) -> Fraction {
  if b.is_less(a) { b } else { a }
}

pub fn greater(a: Fraction, b: Fraction) -> Fraction {
  if a.is_less(b) { b } else { a }
}
