import ./reader

// Returns each stage's daily demand, by name.
fn demands_in(description: Str) -> Map<Text, Text> {
  stages = reader.read(description).stages
  var found = Map<Text, Text>()
  for at, demand in daily(stages) { found[stages[at].name] = "{demand.top}/{demand.bottom}" }
  found
}

test "demand multiplies through each assembly, and a shared part adds up its users" {
  found = demands_in("""
    customer Shop
      demand 100 per day
    process Chair
      work 1 min
      feeds Shop
    process Leg
      work 1 min
      feeds Chair: 4
    stock Tubes
      count 1
      feeds Leg: 1/3
    stock Screws
      count 1
      feeds Leg: 2
      feeds Chair: 6
    """)

  expect found["Chair"] == "100/1" and found["Leg"] == "400/1"
  expect found["Tubes"] == "400/3"
  expect found["Screws"] == "1400/1"
}

test "scrap compounds upstream, and leaves a process's own demand alone" {
  found = demands_in("""
    customer Shop
      demand 100 per day
    process Chair
      work 1 min
      scrap 10%
      feeds Shop
    process Leg
      work 1 min
      scrap 30%
      feeds Chair: 4
    stock Screws
      count 1
      feeds Leg: 2
      feeds Shop
    """)

  expect found["Chair"] == "100/1" and found["Leg"] == "4000/9"
  expect found["Screws"] == "86300/63"
}

test "demand stays exact far past a machine's integers" {
  var description = "customer S0\ndemand 1 per day\n"
  for level in 1..=30 {
    description += "stock S{level}\ncount 1\nfeeds S{level - 1}: 10/3\n"
  }

  expect demands_in(description)["S30"] == "1{"0".repeat(30)}/{3.pow(30)}"
}
