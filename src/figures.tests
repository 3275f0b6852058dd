fn of(text: Str) -> Fraction {
  fraction.parse(text) else panic("the test's number is well formed")
}

test "a figure is marked only if it was rounded" {
  expect number(of("0")) == "0"
  expect number(of("1200")) == "1,200"
  expect number(of("4600.50")) == "4,600.5"
  expect number(of("400/3")) == "≈133.33"
  expect number(of("0.125")) == "≈0.13"
  expect number(of("999.999")) == "≈1,000"
  expect number(of("123456789012345678901234")) == "123,456,789,012,345,678,901,234"
}

test "a small figure doesn't look like zero" {
  expect number(of("1/3000")) == "≈0.00033"
  expect number(of("0.0000000000000000000000125")) == "≈0.000000000000000000000013"
}

test "a quantity is never rounded" {
  expect exact(of("1/8")) == "0.125" and exact(of("2/6")) == "1/3" and exact(of("1000")) == "1,000"
}

test "units agree with their numbers" {
  expect counted(of("1"), "day") == "1 day" and counted(of("0.5"), "day") == "0.5 days"
  expect roughly(of("3"), "week") == "3 weeks" and roughly(of("1.01"), "week") == "about 1 week"
}

test "a time is split into hours, minutes and seconds" {
  expect clock_time(of("0")) == "0 s" and clock_time(of("0.5")) == "0.5 s"
  expect clock_time(of("600")) == "10 min" and clock_time(of("100")) == "1 min 40 s"
  expect clock_time(of("90001")) == "25 h 1 s"
}

type Bottom = u16 where it > 0

// Writes top/bottom to `places` decimals with a machine's integers, after `mark` if it's rounded.
fn by_hand(top: Int, bottom: Int, places: Int, mark: Str) -> Text {
  scale = 10.pow(places)
  units = (2 * top * scale + bottom) / (2 * bottom)
  var decimals = ".{(units % scale).zero_pad(places)}"
  while decimals.ends_with("0") or decimals == "." { _ = decimals.pop() }
  "{if top * scale % bottom == 0 { "" } else { mark }}{(units / scale).with_commas()}{decimals}"
}

test "figures are written as they would be by hand" (top: u32, bottom: Bottom) {
  value = whole(top).over(whole(bottom))
  var places = 2
  while top > 0 and Int(top) * 10.pow(places) < 10 * Int(bottom) { places += 1 }
  expect number(value) == by_hand(top, bottom, places, "≈")
  expect roughly(value, "day").cut_last(' ').0 == by_hand(top, bottom, 1, "about ")
  expect fraction.parse(exact(value).replace(",", "")) == value
}

test "a time's parts add up to it" (seconds: u32) {
  parts = [(seconds / 3600, "h"), (seconds / 60 % 60, "min"), (seconds % 60, "s")]
  shown = parts.filter(((count, unit)) => count > 0 or (seconds == 0 and unit == "s"))
  expect clock_time(whole(seconds))
    == shown.map(((count, unit)) => "{Int(count).with_commas()} {unit}").join(" ")
}

test "a time keeps its fraction of a second" {
  expect clock_time(of("3660.25")) == "1 h 1 min 0.25 s"
    and clock_time(of("181/3")) == "1 min ≈0.33 s"
}

test "a unit suits the figure as it's shown, after rounding" {
  expect clock_time(of("7199.999")) == "≈2 h" and clock_time(of("59.995")) == "≈1 min"
  expect clock_time(of("59.994")) == "≈59.99 s"
  expect counted(of(each("1.001", "0.999")), "day") == "≈1 day"
}

// A number that's less than 1 from `target`, on either side.
fn near(target: u64, miss: Bottom) -> Fraction {
  steps = u64(miss) + 1
  whole(target * steps + 1 - each(0, 1, 2)).over(whole(steps))
}

test "a unit is singular just when the figure beside it is 1" (miss: Bottom) {
  value = near(each(1, 2, 11), miss)
  for shown in [counted(value, "day"), roughly(value, "day")] {
    [digits, unit] = shown.replace("≈", "").replace("about ", "").words().list()
      else panic("it's a figure and a unit")
    expect unit == if digits == "1" { "day" } else { "days" }
  }
}

test "a time that's nearly whole minutes reads back as itself, with no part that's too large" (
  minutes: u8,
  miss: Bottom,
) {
  seconds = near((u64(minutes) + 1) * 60, miss)
  shown = clock_time(seconds)
  var total = whole(0)
  for part in shown.replace("≈", "").words().list().chunks(2) {
    count = of(part[0])
    expect not count.is_zero() and not whole(60).is_at_most(count)
    scale: u64 = match part[1] {
      "h" => 3600
      "min" => 60
      else => 1
    }

    total = total.plus(count.times(whole(scale)))
  }

  slack = of("0.005")
  expect total.is_at_most(seconds.plus(slack)) and seconds.is_at_most(total.plus(slack))
  expect shown.contains("≈") == (total != seconds)
}
