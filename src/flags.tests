import ./reader
import ./samples { Sample, Variation }

test "only a process with no sender or several is flagged" {
  found = reader.read("""
    supplier Mill
      feeds Coils
    stock Coils
      count 9
      feeds Cut
    process Cut
      work 1 s
      feeds Weld
    process Weld
      work 1 s
      feeds Pack
      told by Office: schedule
      told by Pack: kanban
    process Pack
      work 1 s
      feeds Shop
      told by Office
    planner Office
      told by Shop
      told by Mill
    customer Shop
      demand 1 per day
    """)

  expect warnings(found) == [
    "line 6: nobody tells \"Cut\" what to make",
    "line 9: \"Weld\" gets competing instructions from \"Office\" and \"Pack\"",
  ]
}

test "each flagged process gets one warning, in the order of the description" (
  drawn: List<Sample>,
  variation: Variation,
) {
  items = samples.items(drawn)
  description = samples.describe(items, variation)
  var expected = List<Text>()
  for index, line in description.lines() {
    item = items.first_where(listed => line == "process {listed.name}") else continue
    senders = item.senders.map(at => "\"{items[at].name}\"").join(" and ")
    if item.senders.is_empty() {
      expected.push("line {index + 1}: nobody tells \"{item.name}\" what to make")
    } else if item.senders.size > 1 {
      expected.push("line {index + 1}: \"{item.name}\" gets competing instructions from {senders}")
    }
  }

  expect warnings(reader.read(description)) == expected
}
