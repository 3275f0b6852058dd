fn number(text: Str) -> Fraction { parse(text) else panic("the test's number is well formed") }

test "whole numbers, decimals and fractions are read exactly" {
  expect number("12") == whole(12)
  expect number("1.50") == number("3/2")
  expect number("0.1").plus(number("0.2")) == number("0.3")
  expect number("0/7") == whole(0)
}

test "anything else isn't a number" {
  expect parse(
    each("", "-1", "+1", "1.", ".5", "1.2.3", "1/0", "1/", "/2", "1.5/2", "4,600", "1e3")
  ) is none
}

test "thirds add up to one" {
  third = number("1/3")
  expect third.plus(third).plus(third) == whole(1)
  expect third.times(whole(3)) == whole(1)
  expect whole(1).minus(third) == number("2/3") and third.minus(third) == whole(0)
}

test "rounding up leaves a whole number alone" {
  expect number("0").rounded_up() == whole(0) and number("6/2").rounded_up() == whole(3)
  expect number(each("2.0001", "2.9999")).rounded_up() == whole(3)
}

test "a product can outgrow a machine's integers" {
  large = number("10000000000000000000001")
  expect large.times(large) == number("100000000000000000000020000000000000000000001")
}

test "equal values are equal however they were reached" (top: u32, bottom: u16, scale: u16) {
  factor = u64(scale) + 1
  divisor = u64(bottom) + 1
  expect whole(top).over(whole(divisor)) == whole(u64(top) * factor).over(whole(divisor * factor))
}
