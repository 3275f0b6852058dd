import ./helpers { analyzed }
import ./samples { Sample }

// Draws the grid with a letter for each cell, in lower case for a repeat.
fn sketch(description: Str) -> List<Text> {
  (factory, figured) = analyzed("customer Z\ndemand 1 per day\n{description}")
  grid = arrange(factory, figured.lead_time)
  var rows = List.filled(grid.rows, List<Text>.filled(grid.columns, "."))
  for cell in grid.cells {
    rows[cell.row][cell.column] = match cell.content {
      :stage(at) => factory.stages[at].name
      :planner(at) => factory.planners[at].name
      :repeat(at) => factory.stages[at].name.lower_ascii()
    }
  }

  rows.map(row => row.join(""))
}

fn pile(name: Str, days: Int, user: Str) -> Text { "stock {name}\ncount {days}\nfeeds {user}\n" }

test "the slowest branch has the bottom row, even if another has more stages" {
  expect sketch(pile("A", 1, "B") + pile("B", 1, "D") + pile("C", 5, "D") + pile("D", 1, "Z"))
    == ["....", "AB..", ".CDZ"]
}

test "side branches share a row where there's room" {
  main = pile("A", 9, "B") + pile("B", 1, "C") + pile("C", 1, "D") + pile("D", 1, "Z")
  expect sketch(main + pile("E", 1, "B") + pile("F", 1, "D") + pile("G", 1, "D"))
    == [".....", "..G..", "E.F..", "ABCDZ"]
}

test "a shared part is drawn once, and repeated for its other user" {
  expect sketch(pile("A", 1, "B") + "feeds C\n" + pile("B", 1, "Z") + pile("C", 2, "Z"))
    == ["...", "aB.", "ACZ"]
}

test "a planner sits above the last stage that it tells, and the customer makes room for a crowd" {
  line =
    "process A\nwork 1 s\nfeeds B\ntold by P\nprocess B\nwork 1 s\nfeeds Z\ntold by P\nplanner P\n"
  expect sketch(line) == [".P.", "ABZ"]
  expect sketch(line + "planner Q\nplanner R\nplanner S\n") == ["QRSP", "AB.Z"]
  expect sketch(line + "told by Q\nplanner R\nplanner Q\ntold by R\n") == [".PQR", "AB.Z"]
  expect sketch(line + "told by Q\nplanner Q\ntold by P\n") == [".QP", "ABZ"]
}

test "cells never share a place, and material moves one column right" (drawn: List<Sample>) {
  (factory, figured) = analyzed(samples.describe(samples.items(drawn)))
  grid = arrange(factory, figured.lead_time)
  expect Set.of(grid.cells.map(cell => (cell.column, cell.row))).size == grid.cells.size
  expect figured.lead_time.branch.all(at => grid.cells[at].row == grid.rows - 1)
  expect grid.flows.size == factory.stages.sum(stage => stage.feeds.size)
  for flow in grid.flows {
    // Only the customer moves aside, and no further than the last planner.
    next = grid.cells[flow.from].column + 1
    last_planner = grid.cells.filter(cell => cell.row == 0).map(cell => cell.column).max() else 0
    expect grid.cells[flow.to].column == if flow.to == 0 { max(next, last_planner) } else { next }
    expect 0 < grid.cells[flow.from].row <= grid.cells[flow.to].row
  }
}
