import ./helpers { analyzed }

// The customer takes one part a day, so the count is in days.
fn header_for(work: Str, count: Str, calendar: Str = "") -> Header {
  (factory, figured) = analyzed("""
    {calendar}
    customer Shop
      demand 1 per day
    process Glue
      work {work}
      feeds Shop
    stock Legs
      count {count}
      feeds Glue
    """)
  summarize(factory, figured)
}

test "the headline uses the largest unit that the lead time fills" {
  expect header_for("10 min", "15").headline == "10 min of work takes about 3 weeks to deliver"
  expect header_for("8 h", "4").headline == "8 h of work takes 1 week to deliver"
  expect header_for("4 h", "2").headline == "4 h of work takes 2.5 days to deliver"
  expect header_for("10 min", "1/4").headline == "10 min of work takes 2 h 10 min to deliver"
}

test "the headline's weeks and days are the factory's own" {
  expect header_for("0 s", "12", "week 6 days").headline.ends_with("takes 2 weeks to deliver")
  expect header_for("0 s", "5", "week 6 days").headline.ends_with("takes 5 days to deliver")
  expect header_for("0 s", "4.5", "week 4.5 days").headline.ends_with("takes 1 week to deliver")
  expect header_for("0 s", "1/2", "day 10 h").headline.ends_with("takes 5 h to deliver")
  expect header_for("10 h", "0", "day 10 h").headline.ends_with("takes 1 day to deliver")
}

type Count = u64 where 1 <= it <= 1_000_000

test "with no month line, a month's demand in stock waits four weeks, however long they are" (
  first: Count,
  second: Count,
  parts: Count,
) {
  // Any share of the seven days may be worked.
  (top, bottom) = (7 * min(first, second), max(first, second))
  (factory, figured) = analyzed("""
    week {top}/{bottom} days
    customer Shop
      demand {parts} per month
    stock Pile
      count {parts}
      feeds Shop
    """)
  expect figured.waiting_days == whole(4 * top).over(whole(bottom))
  expect summarize(factory, figured).headline.ends_with(" takes 4 weeks to deliver")
}

test "the details name the longest wait" {
  expect header_for("8 h", "3").details
    == "Work is 25% of the lead time. The longest wait on the slowest branch is 3 days, at Legs. "
      + "A working day is 8 h, and a week is 5 days."
}

test "a supplier is the longest wait unless a pile waits longer" {
  (delivery, longest) = each(
    ("4 days", "4 days, at Mill"),
    ("3 days", "3 days, at Mill"),
    ("2.9999 days", "3 days, at Legs"),
    ("0 days", "3 days, at Legs"),
  )
  (factory, figured) = analyzed("""
    customer Shop
      demand 1 per day
    stock Legs
      count 3
      feeds Shop
    supplier Mill
      delivery {delivery}
      feeds Legs
    """)
  expect summarize(factory, figured).details.contains(" branch is {longest}. ")
}

test "the limit on deliveries is rounded down, to the usual decimals" {
  (exact, shown) = each(
    ("99.996", "≈99.99"),
    ("0.0996", "≈0.099"),
    ("0.00099999", "≈0.00099"),
    ("0.109", "≈0.1"),
    ("1234.009", "≈1,234"),
    ("43.64", "43.64"),
  )
  deliveries = fraction.parse(exact) else panic("the test's number is well formed")
  work = whole(8 * 3600).over(deliveries)
  expect header_for("{work.top}/{work.bottom} s\nstations 1", "0").details
    .contains(" limits deliveries to {shown} a day. ")
}

test "a factory that takes no time has no share of work" {
  found = header_for("0 s", "0")
  expect found.work_share is none and found.details == "A working day is 8 h, and a week is 5 days."
}

test "the bar is to scale, and shows even a little work" {
  expect work_pixels(whole(1).over(whole(4)), 800) == 200
  expect work_pixels(whole(1).over(whole(100_000)), 800) == 1
  expect work_pixels(whole(0), 800) == 0 and work_pixels(whole(1), 800) == 800
}
