import ./helpers { analyzed }
import ./model { Model }
import ./samples { Sample, Variation }

fn warnings_for(description: Str) -> List<Text> {
  (factory, figured) = analyzed(description)
  warnings(factory, figured)
}

test "only a process with no sender or several is flagged" {
  found = warnings_for("""
    supplier Mill
      feeds Coils
    stock Coils
      count 9
      feeds Cut
    process Cut
      work 1 s
      feeds Weld
    process Weld
      work 1 s
      feeds Pack
      told by Office: schedule
      told by Pack: kanban
    process Pack
      work 1 s
      feeds Shop
      told by Office
    planner Office
      told by Shop
      told by Mill
    customer Shop
      demand 1 per day
    """)

  expect found == [
    "line 6: nobody tells \"Cut\" what to make",
    "line 9: \"Weld\" gets competing instructions from \"Office\" and \"Pack\"",
  ]
}

test "a load of exactly 100% is fine, and the least bit more is an overload" {
  press = "customer Shop\ndemand 1000 per day\nprocess Press\nstations 1\nfeeds Shop\ntold by Shop"
  expect warnings_for("{press}\nwork 28.8 s") == []
  expect warnings_for("{press}\nwork 28.8{"0".repeat(30)}1 s")
    == ["line 3: \"Press\" is overloaded: it needs 2 stations and has 1"]
}

test "each flag and each overload gets one warning, in the order of the description" (
  drawn: List<Sample>,
  variation: Variation,
) {
  items = samples.items(drawn)
  description = samples.describe(items, variation)
  plain = Model { items, variation }
  var expected = List<Text>()
  for index, line in description.lines() {
    item = items.first_where(listed => line == "process {listed.name}") else continue
    senders = item.senders.map(at => "\"{items[at].name}\"").join(" and ")
    if item.senders.is_empty() {
      expected.push("line {index + 1}: nobody tells \"{item.name}\" what to make")
    } else if item.senders.size > 1 {
      expected.push("line {index + 1}: \"{item.name}\" gets competing instructions from {senders}")
    }

    place = plain.position(item.name)
    if plain.is_overloaded(place) and item.extras.stations is some(has) {
      needs = "it needs {figures.number(plain.stations_needed(place))} stations and has {has}"
      expected.push("line {index + 1}: \"{item.name}\" is overloaded: {needs}")
    }
  }

  expect warnings_for(description) == expected
}
