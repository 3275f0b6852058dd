const shop = "customer Shop\ndemand 10 per day\n"

fn mistake_in(description: Str) -> Text {
  _ = read(description) catch e { return "{e.line else 0}: {e.message}" }
  "none"
}

test "names are followed in any order and any case" {
  found = read("""
    title Stools
    process Weld
      work 2 min
      feeds shop
      told by OFFICE: weekly schedule
      told by Shop
    planner Office
    stock Legs
      count 300
      feeds Weld : 3
    {shop}
    """)

  expect found.title == "Stools"
  expect found.stages.map(stage => stage.name) == ["Shop", "Weld", "Legs"]
  expect found.stages.map(stage => stage.role)
    == [:customer(whole(10)), :process(whole(120)), :stock(whole(300))]
  expect found.stages[1].feeds == [Feed { user: 0, quantity: whole(1) }]
  expect found.stages[2].feeds == [Feed { user: 1, quantity: whole(3) }]
  expect found.planners == [Planner { name: "Office", instructions: [] }]
  expect found.stages[1].instructions == [
    Instruction { sender: :planner(0), means: "weekly schedule" },
    Instruction { sender: :stage(0), means: "" },
  ]
}

test "a map needs one customer and something to draw" {
  expect mistake_in("") == "0: there's no customer"
  expect mistake_in(shop) == "0: there's no process or stock to draw"
  expect mistake_in("{shop}customer B")
    == "3: customer \"B\" is a second customer, and a map has just one"
}

test "a figure that's missing isn't guessed" {
  expect mistake_in("{shop}stock A\nfeeds Shop") == "3: stock \"A\" needs a \"count\" line"
  expect mistake_in("{shop}process A\nfeeds Shop") == "3: process \"A\" needs a \"work\" line"
  expect mistake_in("customer B\nstock A\ncount 1\nfeeds B")
    == "1: customer \"B\" needs a \"demand\" line"
}

test "material has to reach the customer" {
  pile = "{shop}stock A\ncount 1\n"
  expect mistake_in(pile) == "3: stock \"A\" needs a \"feeds\" line, to say where its parts go"
  expect mistake_in("{pile}feeds Shp") == "5: nothing is named \"Shp\""
  expect mistake_in("{pile}feeds P\nplanner P") == "5: parts can't go to a planner"
  expect mistake_in("{pile}feeds S\nsupplier S\nfeeds Shop") == "5: parts can't go to a supplier"
  expect mistake_in("{pile}feeds Shop: 0") == "5: a quantity has to be more than 0"
  expect mistake_in("{pile}feeds Shop:")
    == "5: expected a number such as 4600, 1.5 or 1/3, and found \"\""
  expect mistake_in("{pile}feeds A") == "3: stock \"A\" feeds itself: A → A"
  expect mistake_in("{pile}feeds Shop\nfeeds B\nstock B\ncount 1\nfeeds A")
    == "7: stock \"B\" feeds itself: B → A → B"
}

test "nothing is said twice" {
  weld = "{shop}process A\nwork 1 s\nfeeds Shop\n"
  expect mistake_in("{weld}planner a")
    == "6: planner \"a\" has a name that's already used on line 3"
  expect mistake_in("{weld}feeds Shop: 2") == "6: \"Shop\" was already named on line 5"
  expect mistake_in("{weld}told by Shop\ntold by Shop") == "7: \"Shop\" was already named on line 6"
  expect mistake_in("{weld}told by A") == "6: a process can't be told by itself"
}
