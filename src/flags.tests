import ./reader

test "only a process with no sender or several is flagged" {
  found = reader.read("""
    supplier Mill
      feeds Coils
    stock Coils
      count 9
      feeds Cut
    process Cut
      work 1 s
      feeds Weld
    process Weld
      work 1 s
      feeds Pack
      told by Office: schedule
      told by Pack: kanban
    process Pack
      work 1 s
      feeds Shop
      told by Office
    planner Office
      told by Shop
      told by Mill
    customer Shop
      demand 1 per day
    """)

  expect warnings(found) == [
    "line 6: nobody tells \"Cut\" what to make",
    "line 9: \"Weld\" gets competing instructions from \"Office\" and \"Pack\"",
  ]
}
