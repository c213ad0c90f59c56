// Exact positive fractions, for shaft ratios and orders.
import big { Nat }

// Two terms and a window's length can be multiplied in an i128.
pub const max_term = 1_000_000_000_000_000

pub type Term = Int where 1 <= it <= max_term

// A fraction is always in lowest terms, so `==` compares values.
pub type Fraction { pub readonly top: Term, pub readonly bottom: Term }

pub Fraction is Equal

pub Fraction is Shown {
  fn text(self) -> Text {
    if @bottom == 1 { "{@top}" } else { "{@top}/{@bottom}" }
  }
}

pub fn Fraction.one() -> Fraction { Fraction { top: 1, bottom: 1 } }

pub type ReadError = not_a_number | too_long

// Reads a positive number such as 12, 3/2 or 5.42, exactly. Only its lowest terms have to fit.
pub fn parse(text: Str) -> Fraction {
  (above, below) = if text.cut('.') is (whole, some(places)) {
    (whole + places, "1" + "0".repeat(places.size))
  } else {
    (top, bottom) = text.cut('/')
    (copy top, copy (bottom else "1"))
  }

  (top, bottom) = (positive(above), positive(below))
  divisor = top.gcd(bottom)
  Fraction { top: term_of(top, divisor), bottom: term_of(bottom, divisor) }
}

fn positive(digits: Str) -> Nat {
  number = Nat.parse_decimal(digits, digits.size) else fail ReadError.not_a_number
  if number.is_zero() { fail ReadError.not_a_number }
  number
}

fn term_of(number: Nat, divisor: Nat) -> Term {
  division = number.div_rem(divisor) else panic("the divisor of positive numbers isn't 0")
  small = division.quotient.to_u64() else fail ReadError.too_long
  Term.of(small) else fail ReadError.too_long
}

// Returns this fraction times `by / over`, or none if that's too long to hold. It never rounds.
pub fn Fraction.scaled(self, by: Term, over: Term) -> Fraction? {
  claim if result is some(product) { product.top * @bottom * over == product.bottom * @top * by }
  claim if @top * by <= max_term and @bottom * over <= max_term { result is not none }

  // Whatever cancels does so first, so a product that's too large can't be reduced.
  (up, down) = reduced(by, over)
  (own_top, new_bottom) = reduced(@top, down)
  (new_top, own_bottom) = reduced(up, @bottom)
  Fraction {
    top: try Term.of(try own_top.checked_mul(new_top)),
    bottom: try Term.of(try own_bottom.checked_mul(new_bottom)),
  }
}

fn reduced(top: Term, bottom: Term) -> (Term, Term) {
  claim result.0 * bottom == result.1 * top and result.0 <= top and result.1 <= bottom

  divisor = top.gcd(bottom)
  (top / divisor, bottom / divisor)
}

pub fn Fraction.to_float(self) -> F64 { F64(@top) / F64(@bottom) }

pub fn Fraction.is_below(self, other: Fraction) -> Bool {
  i128(@top) * other.bottom < i128(other.top) * @bottom
}
