// Reads the numbers in a description, with their units, and checks their ranges.
import ./factory { Calendar, Changeover, Period, Scrap, Stations, Uptime }
import ./fraction { Fraction, Positive, whole }
import ./outline { Detail, Section }

// The working time that a description gets if it doesn't give its own.
const usual_day_hours = 8
const usual_week_days = 5
const usual_month_weeks = 4

pub fn read_calendar(preamble: Section) -> Calendar {
  // A month is four of the factory's own weeks, unless the description says otherwise.
  claim if succeeds and preamble.detail(:month) is none {
    result.month_days.exact().equals(result.week_days.exact().times(whole(4).exact()))
  }

  var day_seconds: Positive = whole(usual_day_hours * 3600)
  if preamble.detail(:day) is some(detail) {
    day_seconds = up_to(seconds(detail), 24 * 3600)
      else fail detail.mistake("a working day has to be more than 0 and at most 24 h")
  }

  week_days: Positive =
    working_days(preamble.detail(:week), example: 5, most: 7) else whole(usual_week_days)
  month_days: Positive = working_days(preamble.detail(:month), example: 20, most: 31)
    else week_days.times(whole(usual_month_weeks))
  Calendar { day_seconds, week_days, month_days }
}

// Returns none if the line isn't given.
fn working_days(given: read Detail?, example: u64, most: u64) -> Positive? {
  detail = try given
  (amount, unit) = number_and_unit(detail)
  if unit != "days" and unit != "day" {
    fail detail.mistake("expected days, as in \"{example} days\"")
  }

  up_to(amount, most) else fail detail.mistake(
    "a {detail.keyword.spelling} has to be more than 0 and at most {most} days"
  )
}

fn up_to(amount: Fraction, most: u64) -> Positive? {
  if amount.is_at_most(whole(most)) { Positive.of(amount) } else { none }
}

table seconds_in(unit: Str) -> u64? {
  "s" or "sec" or "second" or "seconds" => 1
  "min" or "minute" or "minutes"        => 60
  "h" or "hour" or "hours"              => 3600
  else                                  => none
}

// Reads a line whose whole value is a length of time.
pub fn seconds(detail: Detail) -> Fraction { time_in_seconds(detail.value, detail) }

// Reads a length of time, such as "90 s" or "7 h 40 min", which gives each unit at most once.
fn time_in_seconds(time: Str, detail: Detail) -> Fraction {
  var total = whole(0), units_by_scale = Map<u64, Text>()
  for pair in time.words().list().chunks(2) {
    if pair is [digits, unit] and seconds_in(unit) is some(scale) {
      total = total.plus(number(digits, detail).times(whole(scale)))
      if units_by_scale.get(scale) is some(first) {
        fail detail.mistake("the unit \"{first}\" is given twice")
      }

      units_by_scale[scale] = unit
    } else {
      fail detail.mistake("expected a time in s, min or h, such as \"90 s\" or \"7 h 40 min\"")
    }
  }

  total
}

// `daily` is for one working day, whatever `period` the demand was given for.
pub data Demand { daily: Positive, period: Period }

// Reads a rate such as "900 per week".
pub fn demand(detail: Detail, calendar: Calendar) -> Demand {
  (digits, unit) = detail.value.cut(' ')
  amount = part_count(digits, detail)
  period = Period.all.first_where(period => unit == "per {period.name}")
    else fail detail.mistake("expected a number and then per day, per week or per month")
  days: Positive = match period {
    :day => whole(1)
    :week => calendar.week_days
    :month => calendar.month_days
  }

  daily = Positive.of(amount.over(days))
    else fail detail.mistake("demand has to be more than 0, or stock would wait forever")
  Demand { daily, period }
}

// Reads a time such as "10 days" or "1.5 weeks", and returns it in working days.
pub fn delivery_days(detail: Detail, calendar: Calendar) -> Fraction {
  (amount, unit) = number_and_unit(detail)
  match unit {
    "day" | "days" => amount
    "week" | "weeks" => amount.times(calendar.week_days)
    else => fail detail.mistake("expected days or weeks, as in \"10 days\" or \"2 weeks\"")
  }
}

pub fn stations(detail: Detail) -> Stations {
  Stations.of(number(detail.value, detail))
    else fail detail.mistake("stations has to be a whole number of at least 1")
}

pub fn uptime(detail: Detail) -> Uptime {
  Uptime.of(percentage(detail))
    else fail detail.mistake("uptime has to be more than 0% and at most 100%")
}

pub fn scrap(detail: Detail) -> Scrap {
  Scrap.of(percentage(detail)) else fail detail.mistake("scrap has to be less than 100%")
}

// Reads "85%" or "85 %", and returns it as a share of 1.
fn percentage(detail: Detail) -> Fraction {
  digits = detail.value.strip_suffix("%")
    else fail detail.mistake("expected a percentage, which is a number and then %")
  number(digits.trim_end(), detail).over(whole(100))
}

pub fn changeover(detail: Detail) -> Changeover {
  (time, some(count)) = detail.value.cut_text(" every ")
    else fail detail.mistake("expected a time and a count, as in \"30 min every 400\"")
  Changeover {
    seconds: time_in_seconds(time, detail),
    parts: Positive.of(part_count(count, detail))
      else fail detail.mistake("a changeover's count has to be more than 0"),
  }
}

pub fn quantity(digits: Str, detail: Detail) -> Positive {
  Positive.of(number(digits, detail)) else fail detail.mistake("a quantity has to be more than 0")
}

// Parts often come in thousands, which some people mark with a point, so 4.500 could mean either.
pub fn part_count(digits: Str, detail: Detail) -> Fraction {
  amount = number(digits, detail)
  (units, some(decimals)) = digits.cut('.') else return amount
  if units.size <= 3 and not units.starts_with("0") and decimals.size == 3 {
    fail detail.mistake(
      "the point in \"{digits}\" may mark thousands or decimals, "
        + "so write {units}{decimals} or {digits}0"
    )
  }

  amount
}

fn number(digits: Str, detail: Detail) -> Fraction {
  fraction.parse(digits)
    else fail detail.mistake("expected a number such as 4600, 1.5 or 1/3, and found \"{digits}\"")
}

fn number_and_unit(detail: Detail) -> (Fraction, Str) {
  (digits, unit) = detail.value.cut(' ')
  (number(digits, detail), unit else "")
}
