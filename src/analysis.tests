import ./helpers { analyzed }
import ./samples { Item, Sample }

test "stock waits by the demand for its own part, and side branches add nothing" {
  (_, found) = analyzed("""
    customer Shop
      demand 500 per week
    process Assemble
      work 8 min
      feeds Shop
    stock Legs
      count 4000
      feeds Assemble: 4
    stock Seats
      count 1500
      feeds Assemble
    process Sew
      work 2 min
      feeds Seats
    """)

  expect found.waiting_days == whole(15) and found.work_seconds == whole(600)
  expect found.lead_time.days == whole(15).plus(whole(10).over(whole(480)))
}

test "scrap empties a pile sooner, so another branch may become slowest" {
  (scrap, days) = each(("0%", 10), ("50%", 8))
  (_, found) = analyzed("""
    customer Shop
      demand 10 per day
    process Cut
      work 0 s
      scrap {scrap}
      feeds Shop
    stock Tubes
      count 100
      feeds Cut
    stock Manuals
      count 80
      feeds Shop
    """)

  expect found.lead_time.days == whole(u64(days))
}

test "a delivery time counts toward its own branch, and two are never added together" {
  (delivery, start, days) = each((4, "Tannery", 9), (5, "Mill", 9), (20, "Mill", 24))
  (factory, found) = analyzed("""
    customer Shop
      demand 10 per day
    supplier Mill
      delivery {delivery} days
      feeds Tubes
    stock Tubes
      count 40
      feeds Shop
    supplier Tannery
      delivery 9 days
      feeds Shop
    """)

  expect factory.stages[found.lead_time.branch[0]].name == start
  expect found.waiting_days == whole(u64(days)) and found.lead_time.days == found.waiting_days
}

// The model walks every way to the customer, in floats, and shares nothing with the program.
fn model_demand(items: [Item], at: Int) -> F64 {
  if at == 0 { return 6.0 }
  items[at].feeds.sum(
    ((user, quantity)) => model_starts(items, user) * F64(quantity.top) / F64(quantity.bottom)
  )
}

fn model_starts(items: [Item], at: Int) -> F64 {
  scrap = items[at].extras.scrap.map(share => F64(share.top) / F64(share.bottom)) else 0.0
  model_demand(items, at) / (1.0 - scrap)
}

fn model_days(items: [Item], at: Int) -> F64 {
  amount = F64(items[at].amount)
  var slowest = 0.0
  for (user, _) in items[at].feeds { slowest = max(slowest, model_days(items, user)) }
  slowest + match items[at].kind {
    some(:process) => amount / 8.0
    some(:stock) => amount / model_demand(items, at)
    some(:supplier) if items[at].delivery is some(time) => F64(time.halves)
      * if time.unit is :week | :weeks { 2.5 } else { 0.5 }
    else => 0.0
  }
}

fn is_close(exact: Fraction, model: F64) -> Bool {
  value = exact.top.to_integer().divide_to_float(exact.bottom.to_integer()) else return false
  (value - model).abs() <= model * 1e-12
}

test "the figures match a model that tries every branch" (drawn: List<Sample>) {
  items = samples.items(drawn)
  (factory, found) = analyzed(samples.describe(items))

  var slowest = 0.0
  for index, item in items {
    if item.kind == :planner { continue }
    at = factory.stages.find_where(stage => stage.name == item.name) else panic("a stage was lost")
    expect is_close(found.demands[at], model_demand(items, index))
    slowest = max(slowest, model_days(items, index))
  }

  expect is_close(found.lead_time.days, slowest)
  expect found.waiting_days.plus(found.work_seconds.over(whole(8 * 3600))) == found.lead_time.days
  start = found.lead_time.branch[0]
  expect factory.stages.all(stage => stage.feeds.all(feed => feed.user != start))
}
