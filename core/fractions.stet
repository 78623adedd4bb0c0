// Exact fractions. A tie among n players divides by n, so with many players no fixed width would
// do.
import big { Nat }

// Always in lowest terms, so `==` compares values.
pub type Fraction { pub readonly numerator: Nat, pub readonly denominator: Nat }

Fraction is Equal

Fraction is Shown {
  fn text(self) -> Text {
    if @denominator == Nat.from_u64(1) { "{@numerator}" } else { "{@numerator}/{@denominator}" }
  }
}

pub fn Fraction.new(numerator: Nat, denominator: Nat) -> Fraction {
  require not denominator.is_zero()

  claim result.equals(numerator.value(), denominator.value())

  common = numerator.gcd(denominator)
  Fraction { numerator: divided(numerator, common), denominator: divided(denominator, common) }
}

internal spec fn Fraction.equals(self, numerator: Int, denominator: Int) -> Bool {
  denominator > 0
    and @denominator.value() > 0
    and @numerator.value() * denominator == numerator * @denominator.value()
}

fn divided(number: Nat, divisor: Nat) -> Nat {
  claim result.value() * divisor.value() == number.value()

  if number.div_rem(divisor) is some(division) and division.remainder.is_zero() {
    return division.quotient
  }

  panic("a common divisor leaves no remainder")
}

// Returns the nearest float.
pub fn Fraction.to_float(self) -> F64 {
  @numerator.to_integer().divide_to_float(@denominator.to_integer())
    else panic("a share is at most 1")
}

pub fn nat(number: Size) -> Nat { Nat.from_u64(u64(number)) }
