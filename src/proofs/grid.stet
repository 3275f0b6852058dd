// What the grid's loops keep true as they go.
part of grid

spec fn are_in_order(contents: [Content], stages: Int, planners: Int) -> Bool {
  contents.size >= stages + planners and every at, content in contents {
    match content {
      :stage(index) => at == index and at < stages
      :planner(index) => at == stages + index and index < planners
      :repeat(_) => at >= stages + planners
    }
  }
}

spec fn are_distinct(spots: Map<Int, Spot>) -> Bool {
  every cell, spot in spots {
    every other_cell, other in spots { cell == other_cell or spot != other }
  }
}

spec fn are_under(spots: Map<Int, Spot>, skyline: [Size]) -> Bool {
  every _, spot in spots {
    spot.depth < skyline.size and spot.level < skyline[spot.depth]
  }
}
