// Turns the grid into pixels. Each column is as wide as its widest card and each row as tall as its
// tallest. Lines run only in the gaps between them, so they can't cross a card.
import ./analysis { Analysis }
import ./cards { Card }
import ./factory { Factory, Party }
import ./figures
import ./fraction { whole }
import ./grid { Content, Flow, Grid }
import ./lettering
import ./routes { End, Route, Routes }

// The room that's left for the bands' captions, and for the header.
pub const left_margin = 52
pub const top_margin = 150

// How far below a card's top the material enters and leaves it.
pub const material_drop = 28
pub const quantity_font = 13

const gutter_width = 38
const channel_height = 36
const track_spacing = 12
const port_spacing = 16

// A planner's ports are moved right by two and a half spaces. The half keeps them from lining up
// with those of a stage below, and the rest leaves room for a clean turn.
const planner_port_shift = 40

// How far a gap's first track is from the cards that follow the gap.
const channel_inset = 24
const gutter_inset = 34

// How far before a card the branches that feed it merge.
const merge_distance = 22

pub data Point { x: Int, y: Int }
pub data Box { content: Content, card: Card, left: Int, top: Int, right: Int, bottom: Int }

pub fn Box.middle(self) -> Int { (@left + @right) / 2 }

// `quantity` is written at the line's start, and is empty if one part goes into each.
pub data MaterialLine { flow: Flow, points: List<Point>, quantity: Text, is_slowest: Bool }

pub data OrderLine { sender: Party, from: Size, to: Size, points: List<Point> }

// There's a box for each of the grid's cells, so a stage has the same position here as in its
// factory.
pub data Layout {
  boxes: List<Box>,
  material: List<MaterialLine>,
  orders: List<OrderLine>,
  material_top: Int,
  right: Int,
}

// The columns or the rows. Gap n comes just before band n, and one more gap follows the last band.
data Bands { starts: List<Int>, ends: List<Int>, limit: Int }

fn Bands.gap_end(self, gap: Size) -> Int {
  if gap == @starts.size { @limit } else { @starts[gap] }
}

fn line_up(origin: Int, sizes: [Int], gaps: [Int]) -> Bands {
  proved require every size in sizes { size >= 0 }, every gap in gaps { gap > merge_distance }
  claim result.starts.size == result.ends.size == sizes.size
  claim every at, size in sizes { result.ends[at] == result.starts[at] + size }
  claim every at in 0..sizes.size {
    every earlier in 0..at { result.ends[earlier] + merge_distance < result.starts[at] }
  }

  var bands = Bands { starts: [], ends: [], limit: origin + gaps[0] }
  for at, size in sizes {
    bands.starts.push(bands.limit)
    bands.ends.push(bands.limit + size)
    bands.limit += size + gaps[at + 1]
  }

  bands
}

pub spec fn are_apart(one: Box, other: Box) -> Bool {
  one.right < other.left
    or other.right < one.left
    or one.bottom < other.top
    or other.bottom < one.top
}

// The line goes right from one of its boxes to the other, and any box in between is above all of
// it.
pub spec fn meets_no_box(line: MaterialLine, boxes: [Box]) -> Bool {
  from = boxes.get(line.flow.from) else return false
  to = boxes.get(line.flow.to) else return false
  from.right < to.left
    and line.points.first()?.x == from.right
    and line.points.last()?.x == to.left
    and (every at in 1..line.points.size { line.points[at - 1].x <= line.points[at].x })
    and every box in boxes {
      box.right <= from.right
        or to.left <= box.left
        or every point in line.points { box.bottom < point.y }
    }
}

pub fn lay_out(factory: Factory, analysis: Analysis) -> Layout {
  claim every at in 0..factory.stages.size {
    at < result.boxes.size and result.boxes[at].content == :stage(at)
  }

  // No box touches another, and the planners are above all that handles material.
  claim every at, box in result.boxes {
    every other in 0..at { are_apart(box, result.boxes[other]) }
  }

  claim every box in result.boxes {
    if box.content is :planner(_) {
      box.bottom < result.material_top
    } else {
      box.top >= result.material_top
    }
  }

  claim every line in result.material { meets_no_box(line, result.boxes) }

  places = grid.arrange(factory, analysis.lead_time)
  faces = places.cells.map(cell => cards.card_for(cell.content, factory, analysis))
  ways = routes.plan(factory, places)

  var widths = List.filled(places.columns, 0), heights = List.filled(places.rows, 0)
  for at, cell in places.cells {
    invariant every done in 0..at {
      places.cells[done].row < heights.size
        and faces[done].height() <= heights[places.cells[done].row]
    }

    shift = if cell.content is :planner(_) { planner_port_shift } else { 0 }
    ports_width = (ways.port_counts[at] + 1) * port_spacing + 2 * shift
    widths[cell.column] = max(widths[cell.column], max(faces[at].width(), ports_width))
    heights[cell.row] = max(heights[cell.row], faces[at].height())
  }

  var gutters = ways.gutters.counts.map(tracks => gutter_width + tracks * track_spacing)
  for at, room in quantity_room(places) { gutters[at] += room }
  channels = ways.channels.counts.map(tracks => channel_height + tracks * track_spacing)
  columns = line_up(left_margin, widths, gutters)
  rows = line_up(top_margin, heights, channels)
  boxes = List.filled_by(places.cells.size, at => {
    cell = places.cells[at]
    height = faces[at].height()

    // Planners stand on the bottom of their row, where their orders leave.
    top = if cell.row == 0 { rows.ends[0] - height } else { rows.starts[cell.row] }
    left = columns.starts[cell.column]
    right = columns.ends[cell.column]
    Box { content: cell.content, card: faces[at], left, top, right, bottom: top + height }
  })

  Layout {
    material: places.flows.map(flow => material_line(flow, boxes, places)),
    orders: ways.all.map(route => order_line(route, ways, boxes, columns, rows)),
    boxes,
    material_top: rows.starts[1],
    right: columns.limit,
  }
}

fn quantity_label(flow: Flow) -> Text {
  if flow.quantity == whole(1) { "" } else { "×{figures.exact(flow.quantity)}" }
}

// How much of each gutter its quantities take.
fn quantity_room(places: Grid) -> List<Int> {
  claim every room in result { room >= 0 }

  var room = List.filled(places.columns + 1, 0)
  for flow in places.flows {
    edit widest = room[places.cells[flow.from].column + 1]
    widest = max(widest, lettering.width(quantity_label(flow), quantity_font))
  }

  room
}

fn material_line(flow: Flow, boxes: [Box], places: Grid) -> MaterialLine {
  start = Point { x: boxes[flow.from].right, y: boxes[flow.from].top + material_drop }
  end = Point { x: boxes[flow.to].left, y: boxes[flow.to].top + material_drop }
  turn = end.x - merge_distance
  MaterialLine {
    flow,
    points: if start.y == end.y {
      [start, end]
    } else {
      [start, Point { x: turn, y: start.y }, Point { x: turn, y: end.y }, end]
    },
    quantity: quantity_label(flow),
    is_slowest: places.cells[flow.from].row == places.rows - 1,
  }
}

fn order_line(route: Route, ways: Routes, boxes: [Box], columns: Bands, rows: Bands) -> OrderLine {
  sender = route.from.cell
  start = port_point(route.from, ways, boxes)
  end = port_point(route.to, ways, boxes)
  leaving = track_y(route.from.channel, sender, ways, rows)
  arriving = track_y(route.to.channel, sender, ways, rows)

  var points: List<Point> = [start, Point { x: start.x, y: leaving }]
  if route.gutter is some(gutter) {
    track = ways.gutters.by_sender[(gutter, sender)]
    x = columns.gap_end(gutter) - gutter_inset - track * track_spacing
    points += [Point { x, y: leaving }, Point { x, y: arriving }]
  }

  points += [Point { x: end.x, y: arriving }, end]
  OrderLine { sender: route.sender, from: sender, to: route.to.cell, points }
}

fn track_y(channel: Size, sender: Size, ways: Routes, rows: Bands) -> Int {
  rows.gap_end(channel) - channel_inset - ways.channels.by_sender[(channel, sender)] * track_spacing
}

fn port_point(end: End, ways: Routes, boxes: [Box]) -> Point {
  box = boxes[end.cell]
  x = box.middle() + (end.port - ways.port_counts[end.cell] / 2) * port_spacing
  if box.content is :planner(_) {
    Point { x: x + planner_port_shift, y: box.bottom }
  } else {
    Point { x, y: box.top }
  }
}
