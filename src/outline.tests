import ./samples { Sample }

fn mistake_in(description: Str) -> Text {
  _ = read(description) catch e { return "{e.line else 0}: {e.message}" }
  "none"
}

test "details go to the section above them" {
  found = read("title Chairs\n\n# A comment\nprocess Press #2\n  work 9 s\n  told by Ann: list\n")
  expect found.preamble.details == [Detail { keyword: :title, value: "Chairs", line: 1 }]
  expect found.sections == [
    Section {
      kind: :process,
      name: "Press #2",
      line: 4,
      details: [
        Detail { keyword: :work, value: "9 s", line: 5 },
        Detail { keyword: :told_by, value: "Ann: list", line: 6 },
      ],
    },
  ]
}

test "spacing, Windows line ends and a byte-order mark make no difference" {
  expect read("\u{FEFF}stock \t Steel\u{A0}tube \r\n\tcount  5\r\n")
    == read("stock Steel tube\ncount 5")
}

test "a carriage return by itself ends a line" {
  expect read("process Weld\ntold by Ann: list\rtold by Bob")
    == read("process Weld\ntold by Ann: list\ntold by Bob")
}

fn line_of_stray(bytes: [u8]) -> Int? {
  _ = decode(bytes) catch e { return e.line }
  none
}

table LineEnd | text: Str {
  unix        | "\n"
  windows     | "\r\n"
  old_mac     | "\r"
}

test "lines and their numbers are the same with any mix of line ends" (
  drawn: List<Sample>,
  ends: [LineEnd; 5],
) {
  plain = "# A comment\n{samples.describe(samples.items(drawn))}"
  var mixed = ""
  for at, line in plain.lines() { mixed += "{line}{ends[at % ends.size].text}" }
  expect read(mixed) == read(plain)

  expect line_of_stray(concat([mixed, [0xE9]])) == plain.lines().size + 1
}

test "a line that's malformed or out of place is refused" {
  expect mistake_in("process") == "1: this process needs a name"
  expect mistake_in("stock a: b") == "1: a name can't have a colon in it"
  expect mistake_in("stock a\ncount") == "2: \"count\" needs a value"
  expect mistake_in("stock a\ncount 1\ncount 2") == "3: \"count\" was already given on line 2"
  expect mistake_in("stock a\nday 8 h") == "2: \"day\" belongs at the top of the file"
  expect mistake_in("count 5") == "1: \"count\" belongs under a stock"
  expect mistake_in("stock a\ntold by b")
    == "2: \"told by\" belongs under a planner or a supplier or a process"
  expect mistake_in("stock a\ncounts 5")
    == "2: a line can't start with \"counts\". Use one of: customer, planner, supplier, process, "
      + "stock, title, day, week, month, demand, work, stations, uptime, scrap, changeover, "
      + "count, delivery, feeds, told by"
}
