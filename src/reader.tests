import ./helpers { mistake_in }
import ./samples { Sample, Variation }

const shop = "customer Shop\ndemand 10 per day\n"

test "names are followed in any order and any case" {
  found = read("""
    title Stools
    process Weld
      work 2 min
      feeds shop
      told by OFFICE: weekly schedule
      told by Shop
    planner Office
    stock Legs
      count 300
      feeds Weld : 3
    {shop}
    """)

  expect found.title == "Stools"
  expect found.stages.map(stage => stage.name) == ["Shop", "Weld", "Legs"]
  expect found.stages.map(stage => stage.role)
    == [:customer(whole(10)), :process(Process { seconds: whole(120) }), :stock(whole(300))]
  expect found.stages[1].feeds == [Feed { user: 0, quantity: whole(1) }]
  expect found.stages[2].feeds == [Feed { user: 1, quantity: whole(3) }]
  expect found.planners == [Planner { name: "Office", instructions: [] }]
  expect found.stages[1].instructions == [
    Instruction { sender: :planner(0), means: "weekly schedule" },
    Instruction { sender: :stage(0), means: "" },
  ]
}

test "a map needs one customer and something to draw" {
  expect mistake_in("") == "0: there's no customer"
  expect mistake_in(shop) == "0: there's no process or stock to draw"
  expect mistake_in("{shop}customer B")
    == "3: customer \"B\" is a second customer, and a map has just one"
}

test "a figure that's missing isn't guessed" {
  expect mistake_in("{shop}stock A\nfeeds Shop") == "3: stock \"A\" needs a \"count\" line"
  expect mistake_in("{shop}process A\nfeeds Shop") == "3: process \"A\" needs a \"work\" line"
  expect mistake_in("customer B\nstock A\ncount 1\nfeeds B")
    == "1: customer \"B\" needs a \"demand\" line"
}

test "material has to reach the customer" {
  pile = "{shop}stock A\ncount 1\n"
  expect mistake_in(pile) == "3: stock \"A\" needs a \"feeds\" line, to say where its parts go"
  expect mistake_in("{pile}feeds Shp") == "5: nothing is named \"Shp\""
  expect mistake_in("{pile}feeds P\nplanner P") == "5: parts can't go to a planner"
  expect mistake_in("{pile}feeds S\nsupplier S\nfeeds Shop") == "5: parts can't go to a supplier"
  expect mistake_in("{pile}feeds Shop: 0") == "5: a quantity has to be more than 0"
  expect mistake_in("{pile}feeds Shop:")
    == "5: expected a number such as 4600, 1.5 or 1/3, and found \"\""
  expect mistake_in("{pile}feeds A") == "3: stock \"A\" feeds itself: A → A"
  expect mistake_in("{pile}feeds Shop\nfeeds B\nstock B\ncount 1\nfeeds A")
    == "7: stock \"B\" feeds itself: B → A → B"
}

test "nothing is said twice" {
  weld = "{shop}process A\nwork 1 s\nfeeds Shop\n"
  expect mistake_in("{weld}planner a")
    == "6: planner \"a\" has a name that's already used on line 3"
  expect mistake_in("{weld}feeds Shop: 2") == "6: \"Shop\" was already named on line 5"
  expect mistake_in("{weld}told by Shop\ntold by Shop") == "7: \"Shop\" was already named on line 6"
  expect mistake_in("{weld}told by A") == "6: a process can't be told by itself"
}

test "of two bad senders the first is reported, and either comes before a bad quantity" {
  cut = "{shop}process Cut\nwork 1 s\n"
  (unknown, two_senders) = ("told by Nobody", "told by Shop: list, Sales: list")
  expect mistake_in("{cut}feeds Shop\n{unknown}\n{two_senders}") == "6: nothing is named \"Nobody\""
  expect mistake_in("{cut}feeds Shop\n{two_senders}\n{unknown}").starts_with("6: each sender ")
  expect mistake_in("{cut}feeds Shop: 0\n{unknown}") == "6: nothing is named \"Nobody\""
}

test "a demand or a count that isn't a number is refused, and so is no demand" {
  expect mistake_in("customer B\ndemand 0 per day\nstock A\ncount 1\nfeeds B")
    == "2: demand has to be more than 0, or stock would wait forever"
  expect mistake_in("{shop}stock A\ncount 4,500\nfeeds Shop")
    == "4: expected a number such as 4600, 1.5 or 1/3, and found \"4,500\""
}

// Each line that has a number, which goes in place of the N.
table NumberLine  | text: Str                | counts_parts: Bool {
  count           | "count N"                | true
  daily_demand    | "demand N per day"       | true
  weekly_demand   | "demand N per week"      | true
  monthly_demand  | "demand N per month"     | true
  batch           | "changeover 1 h every N" | true
  changeover_time | "changeover N s every 9" | false
  work            | "work N s"               | false
  stations        | "stations N"             | false
  uptime          | "uptime N%"              | false
  scrap           | "scrap N%"               | false
  quantity        | "feeds Shop: N"          | false
  delivery        | "delivery N days"        | false
  day             | "day N h"                | false
  week            | "week N days"            | false
  month           | "month N days"           | false
}

// A factory that has this line in place of its own, and the line's number.
fn with_number(line: NumberLine, digits: Str) -> (Text, Int) {
  var lines = """
    day 8 h
    week 5 days
    month 20 days
    {shop}process Cut
    work 1 s
    stations 1
    uptime 90%
    scrap 1%
    changeover 1 h every 9
    feeds Shop
    stock Legs
    count 1
    feeds Cut
    supplier Mill
    delivery 1 day
    feeds Legs
    """.lines()
    .map(text => "{text}")
  at = lines.find_where(text => text.cut(' ').0 == line.text.cut(' ').0) else panic("it has each")
  lines[at] = line.text.replace("N", digits)
  (lines.join("\n"), at + 1)
}

type Digit = u8 where it <= 9

test "a number of parts is refused just when it looks like thousands, and no other number is" (
  drawn: [Digit; 8],
) {
  (line, point, places) = (each(NumberLine.all), each(1..=4), each(2..=4))
  digits = drawn[..point + places].map(digit => "{digit}").join("")
  written = "{digits[..point]}.{digits[point..]}"
  (description, number) = with_number(line, written)

  // Where thousands have a point, it stands just where English has its one comma.
  as_thousands = digits.to_int() else panic("they're digits")
  if line.counts_parts and as_thousands.with_commas() == written.replace(".", ",") {
    expect mistake_in(description)
      == "{number}: the point in \"{written}\" may mark thousands or decimals, "
        + "so write {as_thousands} or {written}0"
  } else {
    (as_fraction, _) = with_number(line, "{digits}/{10.pow(places)}")
    expect mistake_in(description) == mistake_in(as_fraction)
    if mistake_in(description) == "none" { expect read(description) == read(as_fraction) }
  }
}

test "only a process has stations, uptime, scrap or a changeover" {
  line = each("stations 2", "uptime 85%", "scrap 5%", "changeover 30 min every 400")
  expect mistake_in("{shop}stock A\ncount 1\nfeeds Shop\n{line}")
    == "6: \"{line.cut(' ').0}\" belongs under a process"
}

test "only a supplier has a delivery time" {
  above = each("", "customer A", "planner A", "process A", "stock A")
  expect mistake_in("{above}\ndelivery 2 days") == "2: \"delivery\" belongs under a supplier"
}

test "a word that the program uses for itself opens no section" {
  expect mistake_in("{shop}preamble A").starts_with("3: a line can't start with \"preamble\"")
}

type Slip = misspelled_keyword | extra_words | no_value | said_twice

test "a slip on any line is refused, with that line's number" (
  drawn: List<Sample>,
  variation: Variation,
  position: u16,
) {
  var lines = samples.describe(samples.items(drawn), variation).lines().map(line => "{line}")
  at = Int(position) % lines.size
  line = lines[at]
  slip = each(Slip.all)
  lines[at] = match slip {
    :misspelled_keyword => "x{line}"
    :extra_words => "{line.cut(':').0} and: more"
    :no_value => line.cut(' ').0
    :said_twice => "{line}\n{line}"
  }

  // Blank lines and comments count too.
  number = at + if slip is :said_twice { 4 } else { 3 }
  expect mistake_in("# A comment\n\n{lines.join("\n")}").starts_with("{number}: ")
}

test "senders who share a line are refused, whoever they tell and whatever joins them" (
  drawn: List<Sample>,
  variation: Variation,
) {
  description = samples.describe(samples.items(drawn), variation)
  lines = description.lines()
  joint = each(", ", " and ", "; ", " at 6:30, ", "")
  for at in 1..lines.size {
    second = lines[at].strip_prefix("told by ") else continue
    if not lines[at - 1].starts_with("told by ") { continue }
    joined = "{lines[..at].join("\n")}{joint}{second}\n{lines[at + 1..].join("\n")}"
    expect mistake_in(joined).starts_with("{at}: each sender needs its own line")
  }
}

table Letter   | text: Str | is_digit: Bool {
  colon        | ":"       | false
  space        | " "       | false
  word         | "é"       | false
  six          | "6"       | true
  arabic_three | "٣"       | true
}

test "the words after a sender are kept, unless a colon there lacks a digit on either side" (
  drawn: List<Letter>,
) {
  // Every start of the list is tried, since a long one nearly always has a stray colon.
  for size in 0..=drawn.size {
    letters = drawn[..size]
    means = letters.map(letter => letter.text).join("")
    description = "{shop}process Cut\nwork 1 s\nfeeds Shop\ntold by Line 2:{means}\nplanner Line 2"

    // Each digit is doubled, so that it can serve a colon on both of its sides.
    shape = letters.map(letter => if letter.is_digit { "00" } else { letter.text }).join("")
    if shape.count("0:0") == shape.count(":") {
      expect read(description).stages[1].instructions
        == [Instruction { sender: :planner(0), means: means.words().list().join(" ") }]
    } else {
      expect mistake_in(description).starts_with("6: each sender needs its own line")
    }
  }
}

test "a loop of material is refused, however long it is" (
  drawn: List<Sample>,
  variation: Variation,
  position: u16,
) {
  var items = samples.items(drawn)
  inside =
    List.filled_by(items.size, at => at).filter(at => items[at].kind is some(:process | :stock))
  first = inside[Int(position) % inside.size]
  var last = first
  while items[last].feeds[0].0 != 0 { last = items[last].feeds[0].0 }
  items[last].feeds.push((first, :one))

  description = samples.describe(items, variation)
  [number, heading, reason] =
    mistake_in(description).split_text(": ").list() else panic("a loop's message has three parts")
  expect heading.ends_with("feeds itself") and reason.contains(items[last].name)
  line = description.lines()[(number.to_int() else panic("it has a line")) - 1]
  expect heading.replace("\"", "").starts_with(line)
}
