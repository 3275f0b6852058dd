// Finds a way for each order through the gaps in the grid. Channel n is the gap above row n, and
// gutter n is the gap to the left of column n. A sender has a track to itself in each gap that it
// uses, so two senders' lines may cross but never run together.
import ./factory { Factory, Party }
import ./grid { Cell, Grid }

// One end of a route. It leaves its cell at one of that cell's ports, which are numbered from the
// left, and goes straight to a channel.
pub data End { cell: Size, channel: Size, port: Size = 0 }

// A gutter joins the two ends if their channels differ.
pub data Route { sender: Party, from: End, to: End, gutter: Size? }

// The tracks in all the channels, or in all the gutters.
pub data Tracks {
  counts: List<Size>,               // for each gap
  by_sender: Map<(Int, Int), Int>,  // by the gap and the sender's cell
}

pub data Routes { all: List<Route>, port_counts: List<Size>, channels: Tracks, gutters: Tracks }

pub fn plan(factory: Factory, grid: Grid) -> Routes {
  var top_rows = List<Int>.filled(grid.columns, grid.rows)
  for cell in grid.cells {
    if cell.row > 0 { top_rows[cell.column] = min(top_rows[cell.column], cell.row) }
  }

  // These are in the same order as the grid's cells.
  received = factory.stages.map(stage => stage.instructions)
    + factory.planners.map(planner => planner.instructions)
  var all = List<Route>()
  for receiver, instructions in received {
    for instruction in instructions {
      all.push(route(instruction.sender, receiver, grid, top_rows))
    }
  }

  port_counts = assign_ports(edit all, grid)
  (across, down) = stretches(all, grid)
  Routes {
    all,
    port_counts,
    channels: assign_tracks(across, grid.rows + 1),
    gutters: assign_tracks(down, grid.columns + 1),
  }
}

// Orders use the top of a stage and the bottom of a planner.
fn channel_of(cell: Cell) -> Size { max(cell.row, 1) }

fn route(sender: Party, receiver: Size, grid: Grid, top_rows: [Int]) -> Route {
  source = grid.cell_of(sender)
  (from, to) = (grid.cells[source], grid.cells[receiver])
  (upper, lower) = if from.row <= to.row { (from, to) } else { (to, from) }

  // The lower end rises straight to the upper end's channel, unless there's a stage above it.
  if channel_of(upper) == channel_of(lower) or top_rows[lower.column] == lower.row {
    channel = channel_of(upper)
    return Route {
      sender,
      from: End { cell: source, channel },
      to: End { cell: receiver, channel },
      gutter: none,
    }
  }

  Route {
    sender,
    from: End { cell: source, channel: channel_of(from) },
    to: End { cell: receiver, channel: channel_of(to) },
    gutter: if upper.column < lower.column { lower.column } else { lower.column + 1 },
  }
}

// All that a cell sends leaves by its first port. Each order that it receives has its own port, in
// the order of their senders' columns. Returns how many ports each cell has.
fn assign_ports(edit all: List<Route>, grid: Grid) -> List<Size> {
  var counts = List<Size>.filled(grid.cells.size, 0)
  for order in all { counts[order.from.cell] = 1 }

  all.sort_by(order => grid.cells[order.from.cell].column)
  for edit order in all {
    order.to.port = counts[order.to.cell]
    counts[order.to.cell] += 1
  }

  counts
}

// The part of a gap that a sender's lines take, including both ends.
data Stretch { low: Int, high: Int }
type Stretches = Map<(Int, Int), Stretch>

fn widen(edit found: Stretches, gap: Int, sender: Int, one: Int, other: Int) {
  edit stretch = found.get_or_insert((gap, sender), Stretch { low: one, high: one })
  stretch.low = min(stretch.low, min(one, other))
  stretch.high = max(stretch.high, max(one, other))
}

// Along a channel, gutters have the even positions and columns the odd ones.
fn stretches(all: [Route], grid: Grid) -> (Stretches, Stretches) {
  var across: Stretches = Map(), down: Stretches = Map()
  for order in all {
    sender = order.from.cell
    start = 2 * grid.cells[sender].column + 1
    end = 2 * grid.cells[order.to.cell].column + 1
    if order.gutter is some(gutter) {
      widen(edit across, order.from.channel, sender, start, 2 * gutter)
      widen(edit down, gutter, sender, order.from.channel, order.to.channel)
      widen(edit across, order.to.channel, sender, 2 * gutter, end)
    } else {
      widen(edit across, order.from.channel, sender, start, end)
    }
  }

  (across, down)
}

// Gives each stretch the first track that's free. Taking them by their high ends puts a short one
// on an earlier track than any that surrounds it, which saves crossings.
fn assign_tracks(found: Stretches, gap_count: Size) -> Tracks {
  var ends = List.filled(gap_count, List<Int>()), by_sender = Map<(Int, Int), Int>()
  for entry in found.entry_list().sorted_by(entry => (entry.value.high, -entry.value.low)) {
    edit taken = ends[entry.key.0]
    track = taken.find_where(end => end < entry.value.low) else taken.size
    if track == taken.size { taken.push(entry.value.high) } else { taken[track] = entry.value.high }
    by_sender[entry.key] = track
  }

  Tracks { counts: ends.map(taken => taken.size), by_sender }
}
