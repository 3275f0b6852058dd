import ./fraction { whole }
import ./reader

// Gives each stock as many days as its count, and returns the slowest branch and its days.
fn slowest(stocks: [(Str, Int, Str)]) -> Text {
  var description = "customer Shop\ndemand 1 per day\n"
  for (name, count, users) in stocks {
    description += "stock {name}\ncount {count}\n"
    for user in users.words() { description += "feeds {user}\n" }
  }

  stages = reader.read(description).stages
  found =
    find(stages, stages.map(stage => if stage.role is :stock(count) { count } else { whole(0) }))
  "{found.branch.map(at => stages[at].name).join(" ")} = {found.days.top}"
}

test "the branch with the most days is slowest, and not the one with the most stages" {
  expect slowest([("A", 2, "B"), ("B", 2, "D"), ("C", 5, "D"), ("D", 1, "Shop")]) == "C D Shop = 6"
}

test "a shared part takes its slowest way" {
  expect slowest([("A", 1, "B C"), ("B", 2, "Shop"), ("C", 3, "Shop")]) == "A C Shop = 4"
}

test "a tie goes to the start that's listed first, and then to its first feed" {
  expect slowest([("A", 3, "C"), ("B", 3, "C"), ("C", 1, "Shop")]) == "A C Shop = 4"
  expect slowest([("C", 1, "Shop"), ("B", 3, "C"), ("A", 3, "C")]) == "B C Shop = 4"
  expect slowest([("A", 1, "C B"), ("B", 2, "Shop"), ("C", 2, "Shop")]) == "A C Shop = 3"
}

test "a branch includes the stages that take no time" {
  expect slowest([("B", 0, "Shop"), ("A", 0, "B")]) == "A B Shop = 0"
}
