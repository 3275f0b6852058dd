// Exact fractions of any size, which are never negative. Every figure on a map is one of these, so
// a third of a sheet stays a third however many assemblies it passes through.
import big { Nat }
import system

part proofs/fraction

// The number that a Fraction stands for. Claims use this schoolbook arithmetic, which doesn't
// reduce to lowest terms, so they compare by `equals`.
pub spec data Ratio { top: Int, bottom: Int } where top >= 0 and bottom > 0

pub spec fn Ratio.zero() -> Ratio { Ratio { top: 0, bottom: 1 } }

pub spec fn Ratio.one() -> Ratio { Ratio { top: 1, bottom: 1 } }

pub spec fn Ratio.plus(self, other: Ratio) -> Ratio {
  Ratio { top: @top * other.bottom + other.top * @bottom, bottom: @bottom * other.bottom }
}

pub spec fn Ratio.times(self, other: Ratio) -> Ratio {
  Ratio { top: @top * other.top, bottom: @bottom * other.bottom }
}

pub spec fn Ratio.over(self, divisor: Ratio) -> Ratio {
  require divisor.top > 0

  Ratio { top: @top * divisor.bottom, bottom: @bottom * divisor.top }
}

pub spec fn Ratio.is_at_most(self, other: Ratio) -> Bool {
  @top * other.bottom <= other.top * @bottom
}

pub spec fn Ratio.equals(self, other: Ratio) -> Bool { @top * other.bottom == other.top * @bottom }

// A fraction is kept in lowest terms, so `==` compares values.
pub type Fraction { pub readonly top: Nat, pub readonly bottom: Nat }
  claim @bottom.value() > 0

pub type Positive = Fraction where not it.is_zero()

pub spec fn Fraction.exact(self) -> Ratio { Ratio { top: @top.value(), bottom: @bottom.value() } }

pub fn whole(number: u64) -> Fraction {
  claim result.exact() == Ratio { top: number, bottom: 1 }

  Fraction { top: Nat.from_u64(number), bottom: Nat.from_u64(1) }
}

pub fn in_lowest_terms(top: Nat, bottom: Nat) -> Fraction {
  proved require bottom.value() > 0
  claim result.exact().equals(Ratio { top: top.value(), bottom: bottom.value() })

  divisor = top.gcd(bottom)
  Fraction { top: divide_evenly(top, divisor), bottom: divide_evenly(bottom, divisor) }
}

// The library's gcd is only tested, so this checks that it really is a divisor.
fn divide_evenly(number: Nat, divisor: Nat) -> Nat {
  claim divisor.value() > 0 and result.value() * divisor.value() == number.value()

  division = number.div_rem(divisor) else panic("a common divisor isn't zero")
  if not division.remainder.is_zero() { panic("a common divisor leaves no remainder") }
  division.quotient
}

pub fn Fraction.is_zero(self) -> Bool {
  claim result == (@exact().top == 0)

  @top.is_zero()
}

pub fn Fraction.is_whole(self) -> Bool {
  claim result == (@exact().bottom == 1)

  @bottom.compare(Nat.from_u64(1)) == 0
}

pub fn Fraction.is_at_most(self, other: Fraction) -> Bool {
  claim result == @exact().is_at_most(other.exact())

  @top.mul(other.bottom).compare(other.top.mul(@bottom)) <= 0
}

pub fn Fraction.plus(self, other: Fraction) -> Fraction {
  claim result.exact().equals(@exact().plus(other.exact()))

  in_lowest_terms(@top.mul(other.bottom).add(other.top.mul(@bottom)), @bottom.mul(other.bottom))
}

pub fn Fraction.minus(self, other: Fraction) -> Fraction {
  require other.is_at_most(self)
  claim result.exact().plus(other.exact()).equals(@exact())

  top = @top.mul(other.bottom).checked_sub(other.top.mul(@bottom)) else panic("other is no larger")
  in_lowest_terms(top, @bottom.mul(other.bottom))
}

pub fn Fraction.times(self, other: Fraction) -> Fraction {
  claim result.exact().equals(@exact().times(other.exact()))

  in_lowest_terms(@top.mul(other.top), @bottom.mul(other.bottom))
}

pub fn Fraction.over(self, divisor: Positive) -> Fraction {
  claim result.exact().times(divisor.exact()).equals(@exact())

  in_lowest_terms(@top.mul(divisor.bottom), @bottom.mul(divisor.top))
}

pub fn Fraction.rounded_up(self) -> Fraction {
  claim result.exact().bottom == 1
  claim 0 <= result.exact().top * @exact().bottom - @exact().top < @exact().bottom

  one = Nat.from_u64(1)
  division = @top.div_rem(@bottom) else panic("a fraction's bottom isn't zero")
  top = if division.remainder.is_zero() { division.quotient } else { division.quotient.add(one) }
  Fraction { top, bottom: one }
}

// Reads a number that's written as 12, 1.5 or 1/3.
pub fn parse(text: Str) -> Fraction? {
  if text.cut('/') is (above, some(below)) {
    bottom = try parse_digits(below)
    if bottom.is_zero() { return none }
    return in_lowest_terms(try parse_digits(above), bottom)
  }

  (units, decimals) = text.cut('.')
  if units.is_empty() or decimals == "" { return none }
  places = decimals else ""
  in_lowest_terms(try parse_digits("{units}{places}"), Nat.from_u64(10).pow(places.size))
}

fn parse_digits(digits: Str) -> Nat? { Nat.parse_decimal(digits, system.no_limit) }
