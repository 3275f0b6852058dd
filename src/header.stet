// The top of the map, which says in words what the rest shows.
import markup
import ./analysis { Analysis }
import ./factory { Factory }
import ./figures
import ./fraction { Fraction, Positive, whole }
import ./layout { left_margin }
import ./lettering
import ./svg { Font, muted }
import ./symbols { wait_color, work_color }

const title_font = 17
const headline_font = 27
const details_font = 13

// `work_share` is the part of the lead time that's work, or none if there's no lead time.
pub data Header { title: Text, headline: Text, details: Text, work_share: Fraction? }

pub fn summarize(factory: Factory, figured: Analysis) -> Header {
  calendar = factory.calendar
  work_days = figured.work_seconds.over(calendar.day_seconds)
  work_share = Positive.of(figured.lead_time.days).map(days => work_days.over(days))

  var sentences = List<Text>()
  if work_share is some(share) {
    sentences.push("Work is {figures.number(share.times(whole(100)))}% of the lead time.")
  }

  if longest_wait(factory, figured) is some(at) {
    days = figures.counted(figured.days[at], "day")
    sentences.push(
      "The longest wait on the slowest branch is {days}, at {factory.stages[at].name}."
    )
  }

  day = figures.clock_time(calendar.day_seconds)
  week = figures.counted(calendar.week_days, "day")
  sentences.push("A working day is {day}, and a week is {week}.")

  work = figures.clock_time(figured.work_seconds)
  headline = "{work} of work takes {delivery_time(figured.lead_time.days, factory)} to deliver"
  Header { title: factory.title, headline, details: sentences.join(" "), work_share }
}

// Uses the largest unit that the time fills.
fn delivery_time(days: Fraction, factory: Factory) -> Text {
  week_days = factory.calendar.week_days
  if week_days.is_at_most(days) { return figures.roughly(days.over(week_days), "week") }
  if whole(1).is_at_most(days) { return figures.roughly(days, "day") }
  figures.clock_time(days.times(factory.calendar.day_seconds))
}

fn longest_wait(factory: Factory, figured: Analysis) -> Size? {
  var longest: Size? = none, most = whole(0)
  for at in figured.lead_time.branch {
    if factory.stages[at].role is :stock(_) and not figured.days[at].is_at_most(most) {
      longest = at
      most = figured.days[at]
    }
  }

  longest
}

pub fn Header.width(self) -> Int {
  max(
    max(lettering.width(@title, title_font), lettering.width(@headline, headline_font)),
    lettering.width(@details, details_font),
  )
}

pub fn Header.draw(self, right: Int) -> Html {
  var parts: List<Html> = [
    svg.text(@title, left_margin, 36, Font { size: title_font, color: muted, is_bold: true }),
    svg.text(@headline, left_margin, 70, Font { size: headline_font, is_bold: true }),
    svg.text(@details, left_margin, 96, Font { size: details_font, color: muted }),
  ]
  if @work_share is some(share) { parts.push(share_bar(share, right)) }
  Html.join(parts)
}

// The timeline's steps are as wide as their cards, so this bar shows work and waiting to scale.
fn share_bar(share: Fraction, right: Int) -> Html {
  split = left_margin + work_pixels(share, right - left_margin)
  caption = "Working and waiting, to scale"
  svg.group("share", caption, [
    svg.rectangle(left_margin, 108, split, 122, work_color),
    svg.rectangle(split, 108, right, 122, wait_color),
    svg.text(caption, left_margin, 137, Font { size: 11, color: muted }),
  ])
}

// Rounds up, so that a little work still shows.
fn work_pixels(share: Fraction, width: Int) -> Int {
  pixels = share.top.to_integer().mul_int(width).div_rounded(share.bottom.to_integer(), :up)
  pixels?.to_int() else panic("work is part of the lead time")
}
