// These tests read the finished SVG, and use none of the layout's own positions.
import codec
import sha256
import ./figures
import ./fraction { Fraction, Positive, whole }
import ./helpers { analyzed }
import ./model { Model }
import ./picture { Area, Arrow, Group, Picture, Spot }
import ./samples { Sample, Variation }

const bench: [u8] = embed "../examples/bench.vsm"
const bicycle: [u8] = embed "../examples/bicycle.vsm"
const chair: [u8] = embed "../examples/chair.vsm"
const stool: [u8] = embed "../examples/stool.vsm"

fn drawn_from(description: Str) -> Picture {
  (factory, figured) = analyzed(description)
  picture.read(draw(factory, figured))
}

fn modeled(drawn: [Sample], variation: Variation) -> (Model, Picture) {
  items = samples.items(drawn)
  (Model { items, variation }, drawn_from(samples.describe(items, variation)))
}

test "the bench's map says what README.md quotes" {
  map = drawn_from(bench.utf8_lossy())
  expect map.headline() == "10 min of work takes about 3 weeks to deliver"
  expect map.details().starts_with(
    "Work is ≈0.14% of the lead time. The longest wait on the slowest branch is 15 days, at Legs. "
  )
  expect map.timeline() == ["Legs 15 days", "Glue 10 min"]
}

test "the chair's timeline follows its legs, and leaves out its cushions" {
  map = drawn_from(chair.utf8_lossy())
  expect map.timeline() == [
    "Steel tubes 6 days",
    "Cut and bend 45 s",
    "Legs 4 days",
    "Weld frame 3 min 30 s",
    "Frames 2.5 days",
    "Assemble 5 min 45 s",
    "Finished chairs 2.5 days",
  ]
  expect map.totals() == ["Waiting", "15 days", "Working", "10 min", "Lead time", "≈15.02 days"]
}

// The hashes catch any change to these maps, even in a color or a position that no other test
// reads. They also keep a map from showing what its description doesn't give: none of these has
// a delivery time, and only the stool has stations, uptime, scrap or a changeover. If a map is
// meant to change, look at the new one before you replace its hash.
test "each example draws the same map, byte for byte" {
  (description, hash) = each(
    (bench, "12d587dc1e11f414"),
    (chair, "7c043c1a9667b526"),
    (bicycle, "7dd08b97c7fa3c18"),
    (stool, "70c6d5b5a2a4e0a3"),
  )
  (factory, figured) = analyzed(description.utf8_lossy())
  expect codec.hex(sha256.sha256(draw(factory, figured))).starts_with(hash)
}

test "the stool's map shows its scrap, its overload and its bottleneck" {
  map = drawn_from(stool.utf8_lossy())
  expect map.timeline() == ["Tubes 4 days", "Cut 30 s", "Legs 10 days", "Assemble 5 min"]
  expect map.card("Assemble").words().join(" ")
    == "Assemble Work 5 min Stations 1 Scrap 10% Demand 90 a day Starts 100 a day "
      + "Takt 5 min 20 s Load ≈104.17% No instructions Overloaded"
  expect map.details().ends_with(
    " The bottleneck is Assemble, which limits deliveries to 86.4 a day. "
      + "A working day is 8 h, and a week is 5 days."
  )
}

test "the legend fits on even the smallest map" {
  map = drawn_from("customer A\ndemand 1 per day\nstock B\ncount 1\nfeeds A")
  key = map.all("legend")[0]
  expect key.words().has("Slowest branch") and key.words().has("Rounded")
  expect map.page.holds(key.area())
  expect key.labels[key.labels.size - 1].area.left + 60 < map.page.right
}

test "the legend's samples have the right meanings" {
  key = drawn_from(chair.utf8_lossy()).all("legend")[0]
  expect key.words() == [
    "Slowest branch",
    "Parallel branch",
    "Order, in its sender's color",
    "Shop floor signal",
    "Waiting",
    "Working",
    "×4",
    "Parts in each",
    "≈",
    "Rounded",
  ]
  strokes = key.arrows().map(arrow => arrow.stroke)
  expect strokes[0].width > strokes[1].width
  expect strokes.map(stroke => stroke.is_dashed) == [false, false, false, true]
}

test "five planners, the customer and the shop floor each have their own color" {
  var description = "customer Shop\ndemand 1 per day\nstock Legs\ncount 1\nfeeds Shop\n"
  for number in 1..=5 { description += "planner P{number}\n" }
  description += "process Cut\nwork 1 s\nfeeds Legs\n"
  for sender in "Shop Legs P1 P2 P3 P4 P5".words() { description += "told by {sender}\n" }

  map = drawn_from(description)
  orders = map.loose.arrows().filter(arrow => not is_material(arrow, map))
  expect Set.of(orders.map(arrow => arrow.stroke.color)).size == 7
}

fn bar(step: Group) -> Area {
  [only] = step.figures else panic("a step has one bar")
  only.area()
}

fn level(step: Group) -> Int { (bar(step).top + bar(step).bottom) / 2 }

// The legend's two bars stand for waiting and then for working.
fn bar_colors(map: Picture) -> List<Text> {
  map.all("legend")[0].figures.filter(sample => sample.tag == "rect").map(sample => sample.fill)
}

test "each step is beneath its own card, with no card between them" (drawn: List<Sample>) {
  map = drawn_from(samples.describe(samples.items(drawn)))
  cards = map.cards().map(card => card.area())
  steps = map.all("step")
  expect not steps.is_empty() and steps.map(step => bar(step).left).is_sorted()

  for step in steps {
    card = map.card(step.name())
    [label] = step.labels else panic("a step has one label")
    if card.class == "company" {
      expect step == steps[0] and card.words().has("Delivers in {label.words}")
    } else {
      expect card.class is "process" | "stock" and card.words().has(label.words)
    }

    expect bar(step).middle() == label.area.middle() == card.labels[0].area.middle()
    expect map.page.holds(step.area()) and cards.all(area => area.bottom < step.area().top)

    // The tint that joins the two is as wide as the bar. It holds this card, and touches no other.
    tint = Area { ..bar(step), top: card.area().top, bottom: level(step) }
    expect map.loose.figures.any(figure => figure.tag == "rect" and figure.area() == tint)
    expect tint.holds(card.area()) and cards.count(area => area.overlaps(tint)) == 1
    expect tint.left <= label.area.left and label.area.right <= tint.right

    // A pile has no border to compare with.
    if card.class != "stock" {
      expect tint.left == card.area().left and tint.right == card.area().right
    }
  }
}

test "the timeline is one line, high for waiting and low for work" (drawn: List<Sample>) {
  map = drawn_from(samples.describe(samples.items(drawn)))
  steps = map.all("step")
  is_wait = steps.map(step => map.card(step.name()).class is "stock" | "company")
  for at in 1..steps.size {
    from = Spot { x: bar(steps[at - 1]).right, y: level(steps[at - 1]) }
    to = Spot { x: bar(steps[at]).left, y: level(steps[at]) }
    expect from.x < to.x
    expect (from.y < to.y) == (is_wait[at - 1] and not is_wait[at])
    expect (from.y > to.y) == (is_wait[at] and not is_wait[at - 1])
    expect map.loose.figures.any(riser => riser.spots[0] == from and riser.spots.last() == to)
  }

  colors = bar_colors(map)
  expect colors[0] != colors[1]
  expect steps.map(step => step.figures[0].fill)
    == is_wait.map(waits => colors[if waits { 0 } else { 1 }])
}

test "the steps and totals are the slowest branch's" (drawn: List<Sample>, variation: Variation) {
  (plain, map) = modeled(drawn, variation)
  branch = plain.slowest_branch()
  expect map.all("step").map(step => (step.name(), step.words()[0])) == branch.filter_map(at => {
    match plain.items[at].kind {
      some(:process) => (plain.items[at].name, figures.clock_time(plain.seconds_along([at])))
      some(:stock) => (plain.items[at].name, figures.counted(plain.days(at), "day"))
      some(:supplier) if plain.items[at].delivery is not none =>
        (plain.items[at].name, figures.counted(plain.days(at), "day"))
      else => none
    }
  })

  expect map.totals() == [
    "Waiting",
    figures.counted(plain.days_along(plain.waits(branch)), "day"),
    "Working",
    figures.clock_time(plain.seconds_along(branch)),
    "Lead time",
    figures.counted(plain.days_along(branch), "day"),
  ]
}

// Keeps two decimals, or two digits if that takes more.
fn rounded_down(exact: Fraction) -> Text {
  var scale: Positive = whole(100)
  while not whole(10).is_at_most(exact.times(scale)) { scale = scale.times(whole(10)) }
  units = exact.times(scale)
  if units.is_whole() { return figures.number(exact) }
  "≈{figures.number(units.rounded_up().minus(whole(1)).over(scale))}"
}

test "the header sums up the slowest branch" (drawn: List<Sample>, variation: Variation) {
  (plain, map) = modeled(drawn, variation)
  branch = plain.slowest_branch()
  (days, work) = (plain.days_along(branch), plain.seconds_along(branch))
  (day, week) = (whole(u64(variation.day_hours) * 3600), whole(variation.week_days))
  lead_time = if week.is_at_most(days) {
    figures.roughly(days.over(week), "week")
  } else if whole(1).is_at_most(days) {
    figures.roughly(days, "day")
  } else {
    figures.clock_time(days.times(day))
  }

  share = work.over(Positive.of(days.times(day)) else panic("Pack takes an hour"))
  var details = "Work is {figures.number(share.times(whole(100)))}% of the lead time. "
  waits = plain.waits(branch).filter(at => not plain.days(at).is_zero())
  if waits.first_where(at => waits.all(other => plain.days(other).is_at_most(plain.days(at))))
      is some(at) {
    wait = figures.counted(plain.days(at), "day")
    details += "The longest wait on the slowest branch is {wait}, at {plain.items[at].name}. "
  }

  if plain.bottleneck() is some((at, load)) {
    most = rounded_down(whole(600).over(load))
    details += "The bottleneck is {plain.items[at].name}, which limits deliveries to {most} a day. "
    details += match plain.left_out() {
      0 => ""
      1 => "That leaves out 1 process with no stations given. "
      else => "That leaves out {plain.left_out()} processes with no stations given. "
    }
  }

  details += "A working day is {variation.day_hours} h, "
  week_length = "a week is {Int(variation.week_days).with_noun("day", "days")}"
  details += if variation.period is :month {
    "{week_length}, and a month is {variation.days_in_month().with_noun("day", "days")}."
  } else {
    "and {week_length}."
  }

  expect map.loose.words()[..3] == [
    "Value stream map",
    "{figures.clock_time(work)} of work takes {lead_time} to deliver",
    details,
  ]

  // The bar's working part is its share of the whole, rounded up to a pixel.
  [working, waiting] = map.all("share")[0].figures else panic("the bar has two parts")
  (left, split, right) = (working.area().left, working.area().right, waiting.area().right)
  exact = share.times(whole(u64(right - left)))
  expect waiting.area().left == split and [waiting.fill, working.fill] == bar_colors(map)
  expect exact.is_at_most(whole(u64(split - left)))
  expect not exact.plus(whole(1)).is_at_most(whole(u64(split - left)))
}

// The figures that follow a process's name.
fn process_words(plain: Model, at: Int) -> Text {
  extras = plain.items[at].extras
  var words = " Work {figures.clock_time(plain.seconds_along([at]))}"
  if extras.stations is some(count) { words += " Stations {count}" }
  if extras.uptime is some(uptime) {
    words += " Uptime {figures.number(whole(100 * uptime.top).over(whole(uptime.bottom)))}%"
  }

  if extras.scrap is some(scrap) {
    words += " Scrap {figures.number(whole(100 * scrap.top).over(whole(scrap.bottom)))}%"
  }

  if extras.changeover is some(batch) {
    words += " Changeover {figures.clock_time(whole(u64(batch.hours) * 3600))} every {batch.parts}"
  }

  words += " Demand {figures.number(plain.demand(at))} a day"
  if extras.scrap is not none { words += " Starts {figures.number(plain.starts(at))} a day" }
  if plain.load(at) is some(load) {
    words += " Takt {figures.clock_time(plain.takt_seconds(at))} Load {figures.number(load)}%"
  }

  words
}

// All that an item's card should say. How it's broken into lines is left open.
fn expected_words(plain: Model, at: Int) -> Text {
  item = plain.items[at]
  demand = if item.kind == :planner { "" } else { "{figures.number(plain.demand(at))} a day" }
  var words = item.name + match item.kind {
    none => " Buys {demand}"
    some(:supplier) => " Supplies {demand}"
    some(:process) => process_words(plain, at)
    some(:stock) => " {item.amount} in stock ÷ {demand} {figures.counted(plain.days(at), "day")}"
    some(:planner) => ""
  }

  if item.delivery is not none {
    words += " Delivers in {figures.counted(plain.days(at), "day")}"
  }

  if not item.senders.is_empty() { words += " TOLD BY" }
  for sender in item.senders { words += " {plain.items[sender].name} list" }
  if item.kind == :process and item.senders.is_empty() { words += " No instructions" }
  if item.kind == :process and item.senders.size > 1 { words += " Competing instructions" }
  if plain.is_overloaded(at) { words += " Overloaded" }
  words
}

const red = "#c62828"

test "each card has its own figures, senders and flag" (drawn: List<Sample>, variation: Variation) {
  (plain, map) = modeled(drawn, variation)
  expect map.all("process stock company planner").size == plain.items.size
  for at, item in plain.items {
    card = map.card(item.name)
    expect card.class
      == if item.kind is none | some(:supplier) { "company" } else { item.kind?.name }
    expect card.words().join(" ") == expected_words(plain, at)
    if item.kind != :planner {
      expect card.tooltip == "{item.name}: exactly {figures.exact(plain.demand(at))} a day"
    }

    // A flag and an overload each have their words on a red band, and no other card has any red.
    bands = card.figures.filter(figure => figure.fill == red)
    is_flagged = item.kind == :process and item.senders.size != 1
    expect bands.size == [is_flagged, plain.is_overloaded(at)].count(has_band => has_band)
    expect card.figures.any(figure => figure.stroke?.color == red) == not bands.is_empty()
    expect card.figures.any(figure => figure.stroke?.is_dashed == true)
      == (is_flagged and item.senders.is_empty())
    for index, band in bands {
      expect card.labels.filter(label => band.area().overlaps(label.area))
        == [card.labels.last_items(bands.size)[index]]
    }
  }
}

// The legend's first two arrows stand for the slowest branch and for a parallel one.
fn is_slowest(arrow: Arrow, map: Picture) -> Bool {
  arrow.stroke == map.all("legend")[0].arrows()[0].stroke
}

fn is_material(arrow: Arrow, map: Picture) -> Bool {
  map.all("legend")[0].arrows()[..2].any(sample => sample.stroke == arrow.stroke)
}

// What's written just above the start of an arrow.
fn quantity_at(arrow: Arrow, map: Picture) -> Text {
  Spot { x, y } = arrow.tail()
  above = Area { left: x, top: y - 12, right: x + 12, bottom: y }
  map.loose.labels.filter(label => label.area.overlaps(above)).map(label => label.words).join(" ")
}

test "each feed has one arrow, with its quantity, and only the slowest branch is bold" (
  drawn: List<Sample>,
  variation: Variation,
) {
  (plain, map) = modeled(drawn, variation)
  branch = plain.slowest_branch()
  var expected = List<(Text, Text, Text, Bool)>()
  for at, item in plain.items {
    for (user, quantity) in item.feeds {
      // A shared part is drawn in full on its slowest way, and its other users get a pointer.
      next = plain.slowest_way(at)[1]
      pointer = "{item.name} Shared: see it at {plain.items[next].name}"
      expected.push(
        (
          if user == next { item.name } else { pointer },
          plain.items[user].name,
          if quantity is :one { "" } else { "×{quantity.text}" },
          branch.has(at) and user == next,
        )
      )
    }
  }

  arrows = map.loose.arrows().filter(arrow => is_material(arrow, map))
  shown = arrows.map(arrow => {
    (from, to) = (map.card_at(arrow.tail()), map.card_at(arrow.tip()))
    source = if from.class == "repeat" { from.words().join(" ") } else { from.name() }
    (source, to.name(), quantity_at(arrow, map), is_slowest(arrow, map))
  })

  expect shown.sorted() == expected.sorted()
  expect map.loose.words().count(words => words.starts_with("×"))
    == expected.count(feed => feed.2 != "")
  expect arrows.all(arrow => arrow.spots.map(spot => spot.x).is_sorted())
  expect arrows.map(arrow => is_slowest(arrow, map)).is_sorted()  // The bold ones are on top.
  for pointer in map.all("repeat") {
    expect pointer.figures[0].stroke?.is_dashed == true
    expect arrows.count(arrow => map.card_at(arrow.tail()) == pointer) == 1
  }
}

test "each instruction has one arrow, from its sender and in its color" (
  drawn: List<Sample>,
  variation: Variation,
) {
  (plain, map) = modeled(drawn, variation)
  orders = map.loose.arrows().filter(arrow => not is_material(arrow, map))
  ends = orders.map(arrow => (map.card_at(arrow.tail()), map.card_at(arrow.tip())))
  expect ends.map(((from, to)) => (from.name(), to.name())).sorted()
    == plain.items
      .flat_map(item => item.senders.map(at => (plain.items[at].name, item.name)))
      .sorted()

  for at, arrow in orders {
    (from, to) = ends[at]
    expect from.class != "repeat" and to.class != "repeat"
    expect arrow.stroke.is_dashed == (from.class != "planner" and from.name() != "Shop")
    if from.class == "planner" { expect from.figures[0].stroke?.color == arrow.stroke.color }

    // The receiver's card has a dot for each of its senders, in order.
    item = plain.items.first_where(listed => listed.name == to.name()) else panic("it's listed")
    place = item.senders.find_where(sender => plain.items[sender].name == from.name())
    dots = to.figures.filter(figure => figure.tag == "circle")
    expect dots.size == item.senders.size
    expect dots[place else panic("it's a sender")].fill == arrow.stroke.color
  }
}

// The sender and the receiver of each order whose arrow ends further along the flow than it starts.
fn forward_orders(map: Picture) -> List<(Text, Text)> {
  map.loose.arrows().filter(arrow => not is_material(arrow, map)).filter_map(arrow => {
    (from, to) = (map.card_at(arrow.tail()), map.card_at(arrow.tip()))
    if from.area().middle() < to.area().middle() { (from.name(), to.name()) } else { none }
  })
}

test "orders move backward from rival planners, and along a chain of planners" {
  planners = each(
    "told by Expediter\nplanner MRP\nplanner Expediter",
    "planner MRP\ntold by Plan\nplanner Plan\ntold by Sales\nplanner Sales\ntold by Shop",
    "planner MRP\nplanner Purchasing\ntold by MRP",
  )
  map = drawn_from("""
    customer Shop
      demand 10 per day
    stock Coils
      count 50
      feeds Weld
    process Weld
      work 2 min
      feeds Shop
      told by MRP
    {planners}
    """)
  expect forward_orders(map) == []
}

test "an order from a planner or the customer never moves forward, except in a loop of planners" (
  drawn: List<Sample>,
  variation: Variation,
) {
  (plain, map) = modeled(drawn, variation)
  for (sender, receiver) in forward_orders(map) {
    (from, to) = (plain.position(sender), plain.position(receiver))
    expect plain.items[from].kind is some(:process | :stock | :supplier)
      or plain.planners_behind(from).has(to)
  }
}

test "no arrow runs through a card or a label" (drawn: List<Sample>, variation: Variation) {
  (_, map) = modeled(drawn, variation)
  blocks = map.all("process stock company planner repeat step totals").map(group => group.area())
  labels = map.loose.labels + map.groups.flat_map(group => group.labels)
  for arrow in map.loose.arrows() {
    // It starts and ends at a symbol, which may not fill its card.
    (from, to) = (map.card_at(arrow.tail()).area(), map.card_at(arrow.tip()).area())
    segments = arrow.segments()
    for at, segment in segments {
      expect segment.left == segment.right or segment.top == segment.bottom
      expect not labels.any(label => label.area.overlaps(segment))
      expect blocks.filter(area => area.overlaps(segment)).all(area => {
        (area == from and at == 0) or (area == to and at >= segments.size - 2)
      })
    }
  }
}

// The band that has this caption.
fn band(map: Picture, caption: Str) -> Area {
  [label] = map.all("sideways")
      .flat_map(group => group.labels)
      .filter(text => text.words == caption)
    else panic("each band has one caption")
  across = Area { ..label.area, left: 0, right: map.page.right }
  map.loose.figures.map(figure => figure.area()).last_where(area => area.holds(across))
    else panic("the page holds it")
}

test "orders are on top, material is beneath them, and time is last" (drawn: List<Sample>) {
  map = drawn_from(samples.describe(samples.items(drawn)))
  (orders, material, time) = (band(map, "ORDERS"), band(map, "MATERIAL"), band(map, "TIME"))
  expect orders.bottom == material.top and material.bottom == time.top
  expect map.all("planner").all(group => orders.holds(group.area()))
  expect map.all("process stock company repeat").all(group => material.holds(group.area()))
  expect map.all("step totals").all(group => time.holds(group.area()))
}

test "everything is on the page, and no card or label covers another" (drawn: List<Sample>) {
  map = drawn_from(samples.describe(samples.items(drawn)))
  blocks = map.all("process stock company planner repeat step totals legend share")
  areas = blocks.map(group => group.area())
  expect map.page.holds(map.loose.area())
  for at, area in areas {
    expect map.page.holds(area) and not areas[..at].any(other => other.overlaps(area))
  }

  // A quantity may be in the empty corner beside a pile's triangle.
  inked = blocks.flat_map(group => group.parts())
  for at, label in map.loose.labels {
    expect not inked.any(area => area.overlaps(label.area))
    expect not map.loose.labels[..at].any(other => other.area.overlaps(label.area))
  }

  for block in blocks {
    for at, label in block.labels {
      expect not block.labels[..at].any(other => other.area.overlaps(label.area))

      // White words are only on a dark band, and all others are on a light ground.
      is_on_band =
        block.figures.any(under => under.tag == "rect" and under.area().holds(label.area))
      expect (label.color == "#ffffff") == is_on_band
    }
  }

  for card in map.all("process company planner repeat") {
    expect card.figures[0].area() == card.area()
  }
}

test "a name that looks like markup is shown as it was written" {
  name = "</g>&amp;<b x='1'>\""
  map = drawn_from("title {name}\ncustomer A\ndemand 1 per day\nstock {name}\ncount 1\nfeeds A")
  expect map.loose.tooltip == name and map.loose.words().has(name)
  expect map.card(name).words().join(" ").starts_with(name) and map.all("step")[0].name() == name
}
