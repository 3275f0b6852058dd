// What the grid's loops keep true as they go.
part of grid

spec fn are_in_order(contents: [Content], stages: Int, planners: Int) -> Bool {
  contents.size >= stages + planners and every at, content in contents {
    match content {
      :stage(index) => at == index and at < stages
      :planner(index) => at == stages + index and index < planners
      :repeat(_) => at >= stages + planners
    }
  }
}

spec fn are_distinct(spots: Map<Int, Spot>) -> Bool {
  every cell, spot in spots {
    every other_cell, other in spots { cell == other_cell or spot != other }
  }
}

spec fn are_under(spots: Map<Int, Spot>, skyline: [Size]) -> Bool {
  every _, spot in spots {
    spot.depth < skyline.size and spot.level < skyline[spot.depth]
  }
}

// Each cell's material goes to just one other, which comes earlier among the cells.
spec fn is_tree(flows: [Flow]) -> Bool {
  every flow in flows {
    flow.to < flow.from and every other in flows { flow.from != other.from or flow.to == other.to }
  }
}

spec fn leave_by_slowest_ways(flows: [Flow], contents: [Content], slowest: LeadTime) -> Bool {
  every flow in flows {
    flow.to < flow.from < contents.size
      and contents[flow.to] is :stage(_)
      and match contents[flow.from] {
        :stage(_) => flow.from < slowest.onward.size and slowest.onward[flow.from].next == flow.to
        :repeat(_) => true
        :planner(_) => false
      }
  }
}

// How many flows a cell is from the customer.
spec fn depth_of(flows: [Flow], cell: Size) -> Int {
  decreases cell

  flow = flows.first_where(leaving => leaving.from == cell) else return 0
  if flow.to < cell { depth_of(flows, flow.to) + 1 } else { 0 }
}

spec fn is_one_step(flows: [Flow], from: Size, to: Size) -> Bool {
  depth_of(flows, from) == depth_of(flows, to) + 1
}

spec fn are_one_step_back(inputs: [List<Size>], flows: [Flow]) -> Bool {
  every cell, feeders in inputs {
    every input in feeders { is_one_step(flows, input, cell) }
  }
}

spec fn have_their_depths(spots: Map<Int, Spot>, flows: [Flow]) -> Bool {
  every cell, spot in spots {
    Size.of(cell) is some(at) and spot.depth == depth_of(flows, at)
  }
}

spec fn wait_at_their_depths(waiting: [(Size, Size)], flows: [Flow]) -> Bool {
  every branch in waiting { branch.1 == depth_of(flows, branch.0) }
}
