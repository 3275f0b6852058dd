import ./helpers { analyzed }
import ./samples { Sample }

fn laid_out(drawn: [Sample]) -> Layout {
  (factory, figured) = analyzed(samples.describe(samples.items(drawn)))
  lay_out(factory, figured)
}

// Whether the rectangle between two corners, which may be a line, reaches inside the box.
fn enters(one: Point, other: Point, box: Box) -> Bool {
  min(one.x, other.x) < box.right
    and max(one.x, other.x) > box.left
    and min(one.y, other.y) < box.bottom
    and max(one.y, other.y) > box.top
}

fn segments(points: [Point]) -> List<(Point, Point)> {
  List.filled_by(points.size - 1, at => (points[at], points[at + 1]))
}

fn stays_clear(points: [Point], boxes: [Box]) -> Bool {
  segments(points).all(((from, to)) => {
    (from.x == to.x) != (from.y == to.y) and not boxes.any(box => enters(from, to, box))
  })
}

// Whether two lines cross, touch or run together.
fn meet(one: [Point], other: [Point]) -> Bool {
  segments(one).any(((a, b)) => segments(other).any(((c, d)) => {
    min(a.x, b.x) <= max(c.x, d.x)
      and min(c.x, d.x) <= max(a.x, b.x)
      and min(a.y, b.y) <= max(c.y, d.y)
      and min(c.y, d.y) <= max(a.y, b.y)
  }))
}

test "each box holds its card, and no box covers another" (drawn: List<Sample>) {
  map = laid_out(drawn)
  for at, box in map.boxes {
    expect box.right - box.left >= box.card.width() and box.bottom - box.top == box.card.height()
    expect box.right <= map.right
    expect (box.top < map.material_top) == (box.content is :planner(_))
    corners = (Point { x: box.left, y: box.top }, Point { x: box.right, y: box.bottom })
    expect not map.boxes[..at].any(other => enters(corners.0, corners.1, other))
  }
}

test "material moves right between the boxes, and only meets where it merges" (
  drawn: List<Sample>,
) {
  map = laid_out(drawn)
  for at, line in map.material {
    expect stays_clear(line.points, map.boxes)
    expect segments(line.points).all(((from, to)) => from.x <= to.x)
    for other in map.material[..at] {
      expect meet(line.points, other.points) == (line.flow.to == other.flow.to)
    }
  }
}

// Whether two lines are side by side for some way, too close to tell apart.
fn run_together(one: [Point], other: [Point]) -> Bool {
  segments(one).any(((a, b)) => segments(other).any(((c, d)) => {
    shared_x = min(max(a.x, b.x), max(c.x, d.x)) - max(min(a.x, b.x), min(c.x, d.x))
    shared_y = min(max(a.y, b.y), max(c.y, d.y)) - max(min(a.y, b.y), min(c.y, d.y))
    (a.y == b.y and c.y == d.y and shared_y > -8 and shared_x >= 0)
      or (a.x == b.x and c.x == d.x and shared_x > -8 and shared_y >= 0)
  }))
}

fn is_on_edge(point: Point, box: Box) -> Bool {
  box.left < point.x < box.right and (point.y == box.top or point.y == box.bottom)
}

test "each order joins its sender to its receiver, on a line of its own" (drawn: List<Sample>) {
  items = samples.items(drawn)
  map = laid_out(drawn)
  names = map.boxes.map(box => box.card.heading.join(" "))
  expect map.orders.map(line => (names[line.from], names[line.to])).sorted()
    == items.flat_map(item => item.senders.map(at => (items[at].name, item.name))).sorted()

  for at, line in map.orders {
    expect is_on_edge(line.points[0], map.boxes[line.from])
    expect is_on_edge(line.points[line.points.size - 1], map.boxes[line.to])
    expect stays_clear(line.points, map.boxes)
    expect line.points.all(point => left_margin < point.x < map.right)
    expect not map.material.any(other => run_together(line.points, other.points))
    for other in map.orders[..at] {
      expect other.from == line.from or not run_together(line.points, other.points)
    }
  }
}
