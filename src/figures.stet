// Writes fractions for people. This is the only place where anything is rounded, and a figure that
// was rounded says so, unless it's for a spreadsheet.
import big { Nat }
import ./fraction { Fraction, whole }

// The decimals that a quantity can have before it's clearer as a fraction.
const max_exact_places = 6

data Rounded { digits: Text, is_exact: Bool }

fn divide(number: Nat, divisor: Nat) -> big.NatDivision {
  number.div_rem(divisor) else panic("a fraction's bottom isn't zero")
}

fn power_of_ten(places: Size) -> Nat {
  claim result.value() == big.power(10, places)

  Nat.from_u64(10).pow(places)
}

fn scaled(number: Fraction, places: Size) -> big.NatDivision {
  claim result.remainder.value() < number.exact().bottom
  claim result.quotient.value() * number.exact().bottom + result.remainder.value()
    == number.exact().top * power_of_ten(places).value()

  divide(number.top.mul(power_of_ten(places)), number.bottom)
}

// A whole number of tenths, of hundredths or the like.
data Units { count: Nat, is_exact: Bool }

// Rounds halves up.
fn nearest(number: Fraction, places: Size) -> Units {
  spec bottom = number.exact().bottom
  spec excess = result.count.value() * bottom - number.exact().top * power_of_ten(places).value()
  claim -bottom < 2 * excess <= bottom
  claim result.is_exact == (excess == 0)

  division = scaled(number, places)
  goes_up = division.remainder.shl(1).compare(number.bottom) >= 0
  count = if goes_up { division.quotient.add(Nat.from_u64(1)) } else { division.quotient }
  Units { count, is_exact: division.remainder.is_zero() }
}

// Rounds down.
fn nearest_below(number: Fraction, places: Size) -> Units {
  spec bottom = number.exact().bottom
  spec shortfall = number.exact().top * big.power(10, places) - result.count.value() * bottom
  claim 0 <= shortfall < bottom
  claim result.is_exact == (shortfall == 0)

  division = scaled(number, places)
  Units { count: division.quotient, is_exact: division.remainder.is_zero() }
}

// Leaves off trailing zeros.
fn in_decimals(units: Units, places: Size) -> Rounded {
  digits = units.count.decimal().pad_start(places + 1, '0')
  point = digits.size - places
  Rounded {
    digits: "{digits[..point].with_commas()}.{digits[point..]}".without_trailing_zeros(),
    is_exact: units.is_exact,
  }
}

fn round(number: Fraction, places: Size) -> Rounded { in_decimals(nearest(number, places), places) }

// A figure has two decimals. A small one gets as many as it takes to show two digits, so that it
// never looks like zero.
fn places_to_show(value: Fraction) -> Size {
  // Three decimals to ten bits is a little too few, so the loop has only a few places to add.
  var places: Size = max(2, (value.bottom.bit_length() - value.top.bit_length()) * 3 / 10)
  while not value.is_zero() and scaled(value, places).quotient.compare(Nat.from_u64(10)) < 0 {
    places += 1
  }

  places
}

fn round_to_show(value: Fraction) -> Rounded { round(value, places_to_show(value)) }

fn Rounded.marked(self) -> Text {
  if @is_exact { @digits } else { "≈{@digits}" }
}

fn Rounded.noun(self, unit: Str) -> Text {
  if @digits == "1" { unit } else { "{unit}s" }
}

pub fn number(value: Fraction) -> Text { round_to_show(value).marked() }

// Writes the most that something can be. It's rounded down, so that the figure can be met.
pub fn limit(most: Fraction) -> Text {
  // This carries the proof of `nearest_below` on to the figure that's written.
  spec decimals = places_to_show(most)
  claim result == in_decimals(nearest_below(most, decimals), decimals).marked()

  places = places_to_show(most)
  in_decimals(nearest_below(most, places), places).marked()
}

// Writes a number for a spreadsheet, with no "≈" or commas.
pub fn bare(value: Fraction) -> Text { round_to_show(value).digits.replace(",", "") }

pub fn percent(share: Fraction) -> Text { "{number(share.times(whole(100)))}%" }

// Writes a number with no rounding, as 0.125 or 1/3.
pub fn exact(value: Fraction) -> Text {
  rounded = round(value, max_exact_places)
  if rounded.is_exact { rounded.digits } else { "{value.top}/{value.bottom}" }
}

// Writes a number with its unit, as in "1 day" or "2.5 days".
pub fn counted(value: Fraction, unit: Str) -> Text {
  rounded = round_to_show(value)
  "{rounded.marked()} {rounded.noun(unit)}"
}

// Writes a length of time for a sentence, as in "3 weeks" or "about 2.5 weeks".
pub fn roughly(value: Fraction, unit: Str) -> Text {
  rounded = round(value, 1)
  "{if rounded.is_exact { "" } else { "about " }}{rounded.digits} {rounded.noun(unit)}"
}

// Writes seconds as in "45 s" or "1 h 5 min".
pub fn clock_time(seconds: Fraction) -> Text {
  minutes = divide(seconds.top, seconds.bottom.mul(Nat.from_u64(60)))
  rest = round_to_show(fraction.in_lowest_terms(minutes.remainder, seconds.bottom))
  if rest.digits == "60" {
    return "≈{hours_and_minutes(minutes.quotient.add(Nat.from_u64(1))).join(" ")}"
  }

  var parts = hours_and_minutes(minutes.quotient)
  if parts.is_empty() or not minutes.remainder.is_zero() { parts.push("{rest.marked()} s") }
  parts.join(" ")
}

// Leaves out either one that's zero.
fn hours_and_minutes(minutes: Nat) -> List<Text> {
  hours = divide(minutes, Nat.from_u64(60))
  var parts = List<Text>()
  if not hours.quotient.is_zero() { parts.push("{hours.quotient.decimal().with_commas()} h") }
  if not hours.remainder.is_zero() { parts.push("{hours.remainder} min") }
  parts
}
