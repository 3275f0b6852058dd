import ./reader

// Returns the load of a process that has to make 100 good parts in a day of 1,000 seconds.
fn load_with(lines: Str) -> Fraction? {
  factory =
    reader.read("day 1000 s\ncustomer Shop\ndemand 100 per day\nprocess Cut\nfeeds Shop\n{lines}")
  load_of(factory.stages[1].role, whole(100), factory.calendar)
}

fn percent(number: u64) -> Fraction { whole(number).over(whole(100)) }

test "each line has its own effect on the load" {
  expect load_with("work 6 s\nstations 1") == percent(60)
  expect load_with("work 6 s\nstations 2") == percent(30)
  expect load_with("work 6 s\nstations 1\nuptime 75%") == percent(80)
  expect load_with("work 6 s\nstations 1\nscrap 50%") == percent(120)
  expect load_with("work 6 s\nstations 1\nchangeover 1 min every 30") == percent(80)
}

test "a changeover counts the parts that are started, and takes time even if the work doesn't" {
  expect load_with("work 0 s\nstations 1\nscrap 50%\nchangeover 1 min every 30") == percent(40)
}

test "there's no load without a stations line" {
  expect load_with("work 1 h\nuptime 1%\nscrap 99%\nchangeover 1 h every 1") is none
}
