// Generated factories, for the tests of several modules.
import random
import ./factory { Period }

pub type Small = Int where 0 <= it <= 11

// One stage or planner. Its users and senders are numbers that `describe` fits to the factory.
pub data Sample {
  kind: SampleKind,
  amount: Small,
  user: Small,
  quantity: Quantity,
  second_user: Small?,
  senders: (Small?, Small?, Small?),
  extras: Extras,
  delivery: Delivery?,
}

// The lines that a process may leave out.
pub data Extras {
  stations: StationCount? = none,
  uptime: UptimeShare? = none,
  scrap: ScrapShare? = none,
  changeover: Batch? = none,
}

pub type StationCount = u8 where 1 <= it <= 12

// A changeover takes `hours` for every so many `parts`.
pub data Batch { hours: Small, parts: BatchSize }
pub type BatchSize = u8 where 1 <= it <= 12

pub table UptimeShare | text: Str | top: u64 | bottom: u64 {
  full                | "100%"    | 1        | 1
  two_thirds          | "200/3 %" | 2        | 3
  five_eighths        | "62.5%"   | 5        | 8
}

pub table ScrapShare | text: Str | top: u64 | bottom: u64 {
  nothing            | "0%"      | 0        | 1
  eighth             | "12.5 %"  | 1        | 8
  third              | "100/3%"  | 1        | 3
  half               | "50%"     | 1        | 2
}

pub data Delivery { halves: Small, unit: DeliveryUnit }
pub type DeliveryUnit = day | days | week | weeks

pub type SampleKind = process | stock | supplier | planner

pub table Quantity | text: Str | top: Int | bottom: Int {
  one              | "1"       | 1        | 1
  four             | "4"       | 4        | 1
  third            | "1/3"     | 1        | 3
  two_and_a_half   | "2.5"     | 5        | 2
}

// Item 0 is the customer, who takes 6 a day, and item 1 is a process that feeds it. The samples
// follow. A process works for `amount` hours, and a stock holds `amount` parts.
pub data Item {
  name: Text,
  kind: SampleKind?,
  amount: Int = 0,
  feeds: List<(Int, Quantity)> = [],
  senders: List<Int> = [],
  extras: Extras = Extras {},
  delivery: Delivery? = none,
}

pub fn items(samples: [Sample]) -> List<Item> {
  var found: List<Item> = [
    Item { name: "Shop", kind: none },
    Item { name: "Pack", kind: :process, amount: 1, feeds: [(0, :one)] },
  ]
  var users: List<Int> = [0, 1]
  for sample in samples.first_items(24) {
    at = found.size
    var item = Item {
      name: "N{at}{" wide".repeat(sample.amount % 5)}",
      kind: sample.kind,
      amount: sample.amount,
    }

    if sample.kind is not :planner {
      // Counting from the end makes long branches likely.
      first = users[users.size - 1 - sample.user % users.size]
      item.feeds.push((first, sample.quantity))
      if sample.second_user is some(second) and users[second % users.size] != first {
        item.feeds.push((users[second % users.size], :one))
      }
    }

    if sample.kind is :process { item.extras = sample.extras }
    if sample.kind is :supplier { item.delivery = sample.delivery }
    if sample.kind is :process | :stock { users.push(at) }
    found.push(item)
  }

  for index, sample in samples.first_items(24) {
    if sample.kind is :stock { continue }
    for choice in [sample.senders.0, sample.senders.1, sample.senders.2] {
      sender = ((choice else continue) * (index + 1)) % found.size
      if sender != index + 2 { found[index + 2].senders.push_unique(sender) }
    }
  }

  found
}

pub type DayHours = u8 where 1 <= it <= 24
pub type WeekDays = u8 where 1 <= it <= 7
pub type MonthDays = u8 where 1 <= it <= 31

// What a description has besides its items: a calendar, the period that its demand is given for,
// and a seed for the order of its sections.
pub data Variation {
  day_hours: DayHours = 8,
  week_days: WeekDays = 5,
  month_days: MonthDays? = none,
  period: Period = :day,
  shuffle: u16? = none,
}

pub fn Variation.days_in_month(self) -> Int { Int(@month_days else (4 * @week_days)) }

// The positions of the items, in the order that the description lists them.
pub fn Variation.listing(self, factory: [Item]) -> List<Int> {
  var order = List.filled_by(factory.size, at => at)
  if @shuffle is some(seed) { random.new(seed).shuffle(edit order) }
  order
}

fn Extras.lines(self) -> Text {
  var text = ""
  if @changeover is some(batch) { text += "changeover {batch.hours} h every {batch.parts}\n" }
  if @scrap is some(scrap) { text += "scrap {scrap.text}\n" }
  if @stations is some(count) { text += "stations {count}\n" }
  if @uptime is some(uptime) { text += "uptime {uptime.text}\n" }
  text
}

pub fn describe(factory: [Item], variation: Variation = Variation {}) -> Text {
  Variation { day_hours, week_days, month_days, period, .. } = variation
  ordered = 6 * match period {
    :day => 1
    :week => Int(week_days)
    :month => variation.days_in_month()
  }

  var text = "day {day_hours} h\nweek {week_days} days\n"
  if month_days is some(days) { text += "month {days} days\n" }
  for at in variation.listing(factory) {
    item = factory[at]
    text += "{item.kind?.name else "customer"} {item.name}\n"
    if item.kind is none { text += "demand {ordered} per {period.name}\n" }
    if item.kind == :process { text += "work {item.amount} h\n" }
    text += item.extras.lines()
    if item.kind == :stock { text += "count {item.amount}\n" }
    if item.delivery is some(time) { text += "delivery {time.halves}/2 {time.unit.name}\n" }
    for (user, quantity) in item.feeds { text += "feeds {factory[user].name}: {quantity.text}\n" }
    for sender in item.senders { text += "told by {factory[sender].name}: list\n" }
  }

  text
}
