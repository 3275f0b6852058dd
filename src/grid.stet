// Gives everything on the map a column and a row. Material moves one column to the right at each
// stage. The slowest branch has the bottom row, next to the timeline, and the other branches merge
// into it from above. The planners have row 0, and the customer moves further right if they need
// the room.
import graph
import ./factory { Factory, Party }
import ./fraction { Fraction }
import ./lead_time { LeadTime }

part proofs/grid

// A stage that feeds several others is drawn in full on its slowest way to the customer. Each of
// its other users gets a repeat, which only names it, so that no line has to cross the map.
pub type Content = stage(Size) | planner(Size) | repeat(Size)

pub data Cell { content: Content, column: Size, row: Size }

// Material that moves from one cell to another.
pub data Flow { from: Size, to: Size, quantity: Fraction }

// The cells are the factory's stages in order, then its planners in order, and then the repeats.
pub data Grid { cells: List<Cell>, flows: List<Flow>, stage_count: Size, columns: Size, rows: Size }

pub fn Grid.cell_of(self, party: Party) -> Size {
  match party {
    :stage(at) => at
    :planner(at) => @stage_count + at
  }
}

pub spec fn has_one_cell_per_place(cells: [Cell]) -> Bool {
  every at in 0..cells.size {
    every other in 0..at {
      cells[at].column != cells[other].column or cells[at].row != cells[other].row
    }
  }
}

// The flow goes right, and only planners are in any columns that it passes.
pub spec fn passes_no_stage(flow: Flow, cells: [Cell]) -> Bool {
  from = cells.get(flow.from) else return false
  to = cells.get(flow.to) else return false
  from.column < to.column and every cell in cells {
    cell.row == 0 or cell.column <= from.column or to.column <= cell.column
  }
}

pub fn arrange(factory: Factory, slowest: LeadTime) -> Grid {
  claim every at in 0..factory.stages.size {
    at < result.cells.size and result.cells[at].content == :stage(at)
  }

  claim has_one_cell_per_place(result.cells)
  claim every cell in result.cells { (cell.row == 0) == (cell.content is :planner(_)) }
  claim every flow in result.flows {
    passes_no_stage(flow, result.cells)
      and result.cells[flow.from].row > 0
      and result.cells[flow.to].row > 0
  }

  stage_count = factory.stages.size
  var contents = List.filled_by(stage_count, at => Content.stage(at))
    + List.filled_by(factory.planners.size, at => Content.planner(at))
  var flows = List<Flow>()
  for at, stage in factory.stages {
    invariant are_in_order(contents, stage_count, factory.planners.size)
    invariant is_tree(flows) and leave_by_slowest_ways(flows, contents, slowest)

    for feed in stage.feeds {
      invariant is_tree(flows) and leave_by_slowest_ways(flows, contents, slowest)

      is_repeat = slowest.onward[at].next != feed.user
      from = if is_repeat { contents.size } else { at }
      if is_repeat { contents.push(:repeat(at)) }
      flows.push(Flow { from, to: feed.user, quantity: feed.quantity })
    }
  }

  spots = stack_branches(inputs_by_cell(factory, slowest, contents, flows), proof_only(flows))
  deepest = spots.values().map(spot => spot.depth).max() else 0
  rows = (spots.values().map(spot => spot.level).max() else 0) + 2
  planner_columns = place_planners(factory, spots, deepest)
  last_column = max(deepest, planner_columns.max() else 0)
  cells = List.filled_by(contents.size, at => match contents[at] {
    :planner(index) => Cell { content: contents[at], column: planner_columns[index], row: 0 }
    :stage(_) | :repeat(_) => Cell {
      content: contents[at],
      column: if spots[at].depth == 0 { last_column } else { deepest - spots[at].depth },
      row: rows - 1 - spots[at].level,
    }
  })

  Grid { cells, flows, stage_count, columns: last_column + 1, rows }
}

// Lists the cells that feed each cell. The first will share its row, so that's the one on the
// slowest branch, or else the first in the description that isn't a repeat.
fn inputs_by_cell(
  factory: Factory,
  slowest: LeadTime,
  contents: [Content],
  flows: [Flow],
) -> List<List<Size>> {
  proved require every flow in flows { is_one_step(flows, flow.from, flow.to) }
  claim are_one_step_back(result, flows)

  on_branch = Set.of(slowest.branch)
  var inputs = List.filled(contents.size, List<Size>())
  for flow in flows { inputs[flow.to].push(flow.from) }

  for edit feeders in inputs {
    feeders.sort_by(cell => match contents[cell] {
      :stage(at) => (if on_branch.has(at) { 0 } else { 1 }, factory.stages[at].line)
      :repeat(at) => (2, factory.stages[at].line)
      :planner(_) => panic("a planner feeds nothing")
    })
  }

  inputs
}

// Where a cell is, counted left from the customer and up from the slowest branch.
data Spot { depth: Size, level: Size }

// Lays each branch on the lowest level that's clear of all that's already in its columns. Side
// branches are taken from left to right, so each one finds a clear way down to where it merges.
fn stack_branches(inputs: [List<Size>], flows: ProofOnly<List<Flow>>) -> Map<Int, Spot> {
  proved require are_one_step_back(inputs, flows)
  claim are_distinct(result) and have_their_depths(result, flows)

  var spots = Map<Int, Spot>(), skyline = List<Size>()
  var waiting: List<(Size, Size)> = [(0, 0)]  // each branch's last cell, and that cell's depth
  while waiting.pop() is some((last, depth)) {
    invariant are_distinct(spots) and are_under(spots, skyline)
    invariant have_their_depths(spots, flows) and wait_at_their_depths(waiting, flows)

    var branch: List<Size> = [last]
    while inputs[branch[branch.size - 1]].first() is some(input) {
      invariant branch.size > 0 and every at, cell in branch { depth_of(flows, cell) == depth + at }

      branch.push(input)
    }

    skyline.grow_to(depth + branch.size, 0)
    level = skyline[depth..depth + branch.size].max() else panic("a branch has a cell")
    for offset, cell in branch {
      invariant are_distinct(spots) and are_under(spots, skyline)
      invariant have_their_depths(spots, flows) and wait_at_their_depths(waiting, flows)
      invariant skyline.size >= depth + branch.size
      invariant every ahead in depth + offset..depth + branch.size { skyline[ahead] <= level }

      spots[cell] = Spot { depth: depth + offset, level }
      skyline[depth + offset] = level + 1
      for side in reverse 1..max(inputs[cell].size, 1) {
        invariant wait_at_their_depths(waiting, flows)

        waiting.push((inputs[cell][side], depth + offset + 1))
      }
    }
  }

  spots
}

// Gives each planner a column of its own, from which its orders move backward. That's the first
// free one that's above or after each stage that it tells, and after each planner that it tells.
fn place_planners(factory: Factory, spots: Map<Int, Spot>, deepest: Size) -> List<Size> {
  count = factory.planners.size
  var earliest = List.filled(count, 0), told = List.filled(count, List<Int>())
  for at, stage in factory.stages {
    for instruction in stage.instructions {
      :planner(sender) = instruction.sender else continue
      earliest[sender] = max(earliest[sender], deepest - spots[at].depth)
    }
  }

  for at, planner in factory.planners {
    for instruction in planner.instructions {
      if instruction.sender is :planner(sender) { told[sender].push(at) }
    }
  }

  // Each planner comes after those that it tells, unless they're in a loop. The sort keeps that.
  order = graph.Graph.of_lists(told).postorder(List.filled_by(count, at => at))
  for at in order {
    for receiver in told[at] { earliest[at] = max(earliest[at], earliest[receiver]) }
  }

  spread(order.sorted_by(at => earliest[at]), earliest)
}

// Hands out columns from left to right, to the planners in `order`.
fn spread(order: [u32], earliest: [Int]) -> List<Size> {
  proved require every at in 0..earliest.size {
    any listed in order { listed == at }
  }

  claim result.size == earliest.size
  claim every at in 0..result.size {
    every other in 0..at { result[at] != result[other] }
  }

  var given = List<Size>.filled(earliest.size, 0), free = 0
  for rank, at in order {
    invariant every done in 0..rank { order[done] < given.size and given[order[done]] < free }
    invariant every one in 0..rank {
      every other in 0..rank {
        order[one] == order[other] or given[order[one]] != given[order[other]]
      }
    }

    given[at] = max(earliest[at], free)
    free = given[at] + 1
  }

  given
}
