import ./helpers { mistake_in }
import ./samples { Sample }

test "details go to the section above them" {
  found = read("title Chairs\n\n# A comment\nprocess Press #2\n  work 9 s\n  told by Ann: list\n")
  expect found.preamble.details == [Detail { keyword: :title, value: "Chairs", line: 1 }]
  expect found.sections == [
    Section {
      kind: :process,
      name: "Press #2",
      line: 4,
      details: [
        Detail { keyword: :work, value: "9 s", line: 5 },
        Detail { keyword: :told_by, value: "Ann: list", line: 6 },
      ],
    },
  ]
}

test "spacing, Windows line ends and a byte-order mark make no difference" {
  expect read("\u{FEFF}stock \t Steel\u{A0}tube \r\n\tcount  5\r\n")
    == read("stock Steel tube\ncount 5")
}

test "a carriage return by itself ends a line" {
  expect read("process Weld\ntold by Ann: list\rtold by Bob")
    == read("process Weld\ntold by Ann: list\ntold by Bob")
}

fn line_of_stray(bytes: [u8]) -> Int? {
  _ = decode(bytes) catch e { return e.line }
  none
}

table LineEnd | text: Str {
  unix        | "\n"
  windows     | "\r\n"
  old_mac     | "\r"
}

test "lines and their numbers are the same with any mix of line ends" (
  drawn: List<Sample>,
  ends: [LineEnd; 5],
) {
  plain = "# A comment\n{samples.describe(samples.items(drawn))}"
  var mixed = ""
  for at, line in plain.lines() { mixed += "{line}{ends[at % ends.size].text}" }
  expect read(mixed) == read(plain)

  expect line_of_stray(concat([mixed, [0xE9]])) == plain.lines().size + 1
}

const marks = "\u{202A}\u{202B}\u{202C}\u{202D}\u{202E}\u{2066}\u{2067}\u{2068}\u{2069}"

test "direction marks make no difference, wherever they stand" (
  drawn: List<Sample>,
  end: LineEnd,
  insertions: List<(u16, u8)>,
) {
  plain = "\u{FEFF}title A\n\n# A comment\n{samples.describe(samples.items(drawn))}".replace(
    "\n",
    end.text,
  )
  choices = marks.char_list()
  var some_places = plain.char_list()
  for (place, mark) in insertions {
    some_places.insert(Int(place) % (some_places.size + 1), choices[Int(mark) % choices.size])
  }

  // That includes before the byte-order mark, and between a CR and its LF.
  every_place = marks + plain.char_list().map(letter => "{letter}{marks}").join("")
  marked = each(some_places.map(letter => "{letter}").join(""), every_place)
  expect read(marked) == read(plain)
  expect line_of_stray(concat([marked, [0xE9]])) == line_of_stray(concat([plain, [0xE9]]))
}

test "other invisible characters stay in a name" {
  name = "a{each("\u{200D}", "\u{200E}", "\u{200F}", "\u{61C}", "\u{2065}", "\u{206A}")}b"
  expect read("stock {name}").sections[0].name == name
}

test "the spaces on each side of the direction marks' range are still spaces" {
  expect read("stock a{each("\u{2029}", "\u{202F}")}b") == read("stock a b")
}

test "a line that's malformed or out of place is refused" {
  expect mistake_in("process") == "1: this process needs a name"
  expect mistake_in("stock a: b") == "1: a name can't have a colon in it"
  expect mistake_in("stock a\ncount") == "2: \"count\" needs a value"
  expect mistake_in("stock a\ncount 1\ncount 2") == "3: \"count\" was already given on line 2"
  expect mistake_in("stock a\nday 8 h") == "2: \"day\" belongs at the top of the file"
  expect mistake_in("count 5") == "1: \"count\" belongs under a stock"
  expect mistake_in("stock a\ntold by b")
    == "2: \"told by\" belongs under a planner or a supplier or a process"
  expect mistake_in("stock a\ncounts 5")
    == "2: a line can't start with \"counts\". Use one of: customer, planner, supplier, process, "
      + "stock, title, day, week, month, demand, work, stations, uptime, scrap, changeover, "
      + "count, delivery, feeds, told by"
}
