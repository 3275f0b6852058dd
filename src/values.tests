import ./outline { Mistake }

fn given(value: Str) -> Detail { Detail { keyword: :work, value, line: 7 } }
fn calendar_in(preamble: Str) -> Calendar { read_calendar(outline.read(preamble).preamble) }

test "a time can mix its units" {
  expect seconds(given("90 s")) == whole(90)
  expect seconds(given("1.5 minutes")) == whole(90)
  expect seconds(given("7 h 40 min")) == whole(27_600)
}

test "each unit can be spelled out" {
  expect seconds(given("7 {each("sec", "second", "seconds")}")) == whole(7)
  expect seconds(given("3 {each("minute", "minutes")}")) == whole(180)
  expect seconds(given("3 {each("hour", "hours")}")) == whole(10_800)
}

table Spelling | scale: u64 {
  s            | 1
  sec          | 1
  second       | 1
  seconds      | 1
  min          | 60
  minute       | 60
  minutes      | 60
  h            | 3600
  hour         | 3600
  hours        | 3600
}

data Term { amount: u8, unit: Spelling }

test "a time is the sum of its terms, unless two of them have the same unit" (drawn: List<Term>) {
  // Every start of the list is tried, since a long one always repeats a unit.
  for size in 1..=drawn.size {
    terms = drawn[..size]
    time = given(terms.map(term => "{term.amount} {term.unit.name}").join(" "))
    if Set.of(terms.map(term => term.unit.scale)).size == size {
      expect seconds(time) == whole(terms.sum(term => u64(term.amount) * term.unit.scale))
    } else {
      expect seconds(time) fails Mistake { line: 7, message } and message.ends_with("twice")
    }
  }
}

test "a time needs a unit that's known" {
  expect seconds(given(each("90", "90s", "2 days", "1 h 30", "-1 s"))) fails Mistake { line: 7, .. }
}

test "the usual calendar has 8 hours a day, 5 days a week and 20 days a month" {
  expect calendar_in("")
    == Calendar { day_seconds: whole(28_800), week_days: whole(5), month_days: whole(20) }
}

test "a month follows the week, unless it's given" {
  expect calendar_in("week 5.5 days").month_days == whole(22)
  expect calendar_in("week 5.5 days\nmonth 20 days").month_days == whole(20)
}

test "a week or a month in another unit is shown an example" {
  expect calendar_in("week 40 h") fails Mistake { message: "expected days, as in \"5 days\"", .. }
  expect calendar_in("week 7 days\nmonth 4 weeks") fails Mistake {
    message: "expected days, as in \"20 days\"",
    ..,
  }
}

test "a calendar can be full, but not empty or fuller than that" {
  expect calendar_in("day 24 h\nweek 7 days\nmonth 31 days")
    == Calendar { day_seconds: whole(86_400), week_days: whole(7), month_days: whole(31) }
  expect calendar_in(
    each("day 0 h", "day 24 h 1 s", "week 0 days", "week 7.5 days", "month 32 days", "week 5")
  ) fails Mistake { line: 1, .. }
}

test "demand is spread over the working days of its period" {
  six_days = calendar_in("week 6 days\nmonth 25 days")
  expect demand(given("50 per day"), six_days) == Demand { daily: whole(50), period: :day }
  expect demand(given("100 per week"), six_days)
    == Demand { daily: whole(50).over(whole(3)), period: :week }
  expect demand(given("100 per month"), six_days) == Demand { daily: whole(4), period: :month }
  expect demand(given(each("0 per day", "50", "50 per year")), six_days) fails Mistake { .. }
}

test "a delivery time is in the factory's working days or weeks" {
  six_days = calendar_in("day 10 h\nweek 6 days")
  expect delivery_days(given(each("10 days", "10 day", "20/2 days")), six_days) == whole(10)
  expect delivery_days(given(each("1.5 weeks", "3/2 week")), six_days) == whole(9)
  expect delivery_days(given(each("0 days", "0 weeks")), six_days) == whole(0)
  expect delivery_days(given("1 week"), calendar_in("week 5.5 days")) == whole(11).over(whole(2))
}

test "a delivery time in any other form is a mistake" {
  value = each(
    "10",
    "days",
    "10days",
    "10 Days",
    "-1 days",
    "1/0 days",
    "48 h",
    "1 month",
    "10 working days",
    "1 week 2 days",
  )
  expect delivery_days(given(value), calendar_in("")) fails Mistake { line: 7, .. }
}

test "a percentage is any number and then %, with or without a space" {
  expect scrap(given(each("12.5%", "12.5 %", "25/2%"))) == whole(1).over(whole(8))
  expect scrap(
    given(each("5", "0.05", "%", "%5", "5%%", "5 % each", "1 5%", "-5%", "5 percent"))
  ) fails Mistake { line: 7, .. }
}

test "scrap is from 0% to less than 100%" {
  expect scrap(given("0%")) == whole(0)
  expect scrap(given("99.999%")) == whole(99_999).over(whole(100_000))
  expect scrap(given(each("100%", "100.001%"))) fails Mistake { line: 7, .. }
}

test "uptime is more than 0% and at most 100%" {
  expect uptime(given("100%")) == whole(1)
  expect uptime(given("0.001%")) == whole(1).over(whole(100_000))
  expect uptime(given(each("0%", "100.001%", "0.85", "85"))) fails Mistake { line: 7, .. }
}

test "stations is a whole number of at least 1, however it's written" {
  expect stations(given("1")) == whole(1) and stations(given(each("2", "2.0", "4/2"))) == whole(2)
  expect stations(given("1{"0".repeat(30)}")).top.decimal().size == 31
  expect stations(given(each("0", "1.5", "1/2", "-1", "2 each", "two"))) fails Mistake {
    line: 7,
    ..,
  }
}

test "a changeover is a time, as for work, and a count above 0" {
  expect changeover(given("30 s 1 hour every 400"))
    == Changeover { seconds: whole(3630), parts: whole(400) }
  expect changeover(given("0 s every 0.5"))
    == Changeover { seconds: whole(0), parts: whole(1).over(whole(2)) }
  expect changeover(
    given(
      each(
        "30 min",
        "30 min every",
        "every 400",
        "30 every 400",
        "3 min 30 min every 400",
        "30 min every 0",
        "30 min every 400 parts",
        "30 min every 4 every 4",
      )
    )
  ) fails Mistake { line: 7, .. }
}
