import ./figures
import ./fraction { Fraction }
import ./helpers { analyzed }
import ./model { Model }
import ./samples { Sample, Variation }

fn table_for(description: Str) -> Text {
  (factory, figured) = analyzed(description)
  write(factory, figured)
}

fn as_on_map(value: Fraction) -> Text { figures.number(value).replace("≈", "").replace(",", "") }

test "each process has a line with its own figures, in the order of the description" (
  drawn: List<Sample>,
  variation: Variation,
) {
  plain = Model { items: samples.items(drawn), variation }
  expected = variation.listing(plain.items)
    .filter(at => plain.items[at].kind == :process)
    .map(at => {
      item = plain.items[at]
      always = [
        plain.demand(at),
        plain.starts(at),
        plain.takt_seconds(at),
        plain.stations_needed(at),
      ]
      given = if item.extras.stations is some(count) and plain.load(at) is some(load) {
        "{count},{as_on_map(load)}"
      } else {
        ","
      }

      "{item.name},{always.map(value => as_on_map(value)).join(",")},{given}\n"
    })

  expect table_for(samples.describe(plain.items, variation)) == heading + expected.join("")
}

test "a factory with no process has just the heading" {
  expect table_for("customer Shop\ndemand 1 per day\nstock Legs\ncount 1\nfeeds Shop") == heading
}

test "a name is quoted only for a comma or a double quote, and has no control codes" {
  (name, cell) = each(
    ("Cut, bend", "\"Cut, bend\""),
    ("\"A\" line", "\"\"\"A\"\" line\""),
    ("Ann's 溶接; ≈1", "Ann's 溶接; ≈1"),
    ("+5 V test", "+5 V test"),
    ("=Fit", "=Fit"),
    ("-40 soak", "-40 soak"),
    ("@Dock", "@Dock"),
    ("\u{1B}[31mRed\u{9B}", "\u{FFFD}[31mRed\u{FFFD}"),
  )
  expect table_for(
    "customer Shop\ndemand 1 per day\nprocess {name}\nwork 1 s\nstations 1\nfeeds Shop"
  ) == "{heading}{cell},1,1,28800,1,1,0.0035\n"
}
