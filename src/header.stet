// The top of the map, which says in words what the rest shows.
import markup
import ./analysis { Analysis }
import ./factory { Calendar, Factory, Period }
import ./figures
import ./fraction { Fraction, whole }
import ./layout { left_margin }
import ./lettering
import ./svg { Font, muted }
import ./symbols { wait_color, work_color }

const title_font = 17
const headline_font = 27
const details_font = 13

// `work_share` is the part of the lead time that's work, or none if there's no lead time.
pub data Header { title: Text, headline: Text, details: Text, work_share: Fraction? }

pub fn summarize(factory: Factory, figured: Analysis) -> Header {
  calendar = factory.calendar
  work_share = figured.work_share(calendar)

  var sentences = List<Text>()
  if work_share is some(share) {
    sentences.push("Work is {figures.percent(share)} of the lead time.")
  }

  if figured.longest_wait(factory) is some(at) {
    days = figures.counted(figured.days[at], "day")
    sentences.push(
      "The longest wait on the slowest branch is {days}, at {factory.stages[at].name}."
    )
  }

  if figured.bottleneck is some(found) {
    (name, most) = (factory.stages[found.stage].name, figures.limit(found.deliveries))
    sentences.push("The bottleneck is {name}, which limits deliveries to {most} a day.")
    if found.left_out > 0 {
      processes = found.left_out.with_noun("process", "processes")
      sentences.push("That leaves out {processes} with no stations given.")
    }
  }

  sentences.push(calendar_sentence(calendar, factory.demand_period))

  work = figures.clock_time(figured.work_seconds)
  lead_time = lead_time_in_words(figured.lead_time.days, calendar)
  headline = "{work} of work takes {lead_time} to deliver"
  Header { title: factory.title, headline, details: sentences.join(" "), work_share }
}

// The month's length only matters to a demand that's given per month.
fn calendar_sentence(calendar: Calendar, demand_period: Period) -> Text {
  day = figures.clock_time(calendar.day_seconds)
  week = figures.counted(calendar.week_days, "day")
  if demand_period is not :month { return "A working day is {day}, and a week is {week}." }

  month = figures.counted(calendar.month_days, "day")
  "A working day is {day}, a week is {week}, and a month is {month}."
}

type Span = weeks(Fraction) | days(Fraction) | seconds(Fraction)

fn lead_time_in_words(days: Fraction, calendar: Calendar) -> Text {
  match in_largest_unit(days, calendar) {
    :weeks(count) => figures.roughly(count, "week")
    :days(count) => figures.roughly(count, "day")
    :seconds(count) => figures.clock_time(count)
  }
}

// Uses the largest unit that the time fills.
fn in_largest_unit(days: Fraction, calendar: Calendar) -> Span {
  claim (result is :weeks(_)) == calendar.week_days.exact().is_at_most(days.exact())
  claim if result is not :weeks(_) {
    (result is :days(_)) == (days.exact().top >= days.exact().bottom)
  }

  // Whatever the unit, it's the same length of time by the factory's own calendar.
  claim match result {
    :weeks(count) => count.exact().times(calendar.week_days.exact()).equals(days.exact())
    :days(count) => count == days
    :seconds(count) => count.exact().equals(days.exact().times(calendar.day_seconds.exact()))
  }

  if calendar.week_days.is_at_most(days) { return :weeks(days.over(calendar.week_days)) }
  if whole(1).is_at_most(days) { return :days(days) }
  :seconds(days.times(calendar.day_seconds))
}

pub fn Header.width(self) -> Int {
  max(
    max(lettering.width(@title, title_font), lettering.width(@headline, headline_font)),
    lettering.width(@details, details_font),
  )
}

pub fn Header.draw(self, right: Int) -> Html {
  var parts: List<Html> = [
    svg.text(@title, left_margin, 36, Font { size: title_font, color: muted, is_bold: true }),
    svg.text(@headline, left_margin, 70, Font { size: headline_font, is_bold: true }),
    svg.text(@details, left_margin, 96, Font { size: details_font, color: muted }),
  ]
  if @work_share is some(share) { parts.push(share_bar(share, right)) }
  Html.join(parts)
}

// The timeline's steps are as wide as their cards, so this bar shows work and waiting to scale.
fn share_bar(share: Fraction, right: Int) -> Html {
  split = left_margin + work_pixels(share, right - left_margin)
  caption = "Working and waiting, to scale"
  svg.group("share", caption, [
    svg.rectangle(left_margin, 108, split, 122, work_color),
    svg.rectangle(split, 108, right, 122, wait_color),
    svg.text(caption, left_margin, 137, Font { size: 11, color: muted }),
  ])
}

// Rounds up, so that a little work still shows.
fn work_pixels(share: Fraction, width: Int) -> Int {
  pixels = share.top.to_integer().mul_int(width).div_rounded(share.bottom.to_integer(), :up)
  pixels?.to_int() else panic("work is part of the lead time")
}
