// Draws a whole map.
import markup
import ./analysis { Analysis }
import ./factory { Factory }
import ./header
import ./ladder
import ./layout { Layout, MaterialLine, OrderLine, left_margin }
import ./legend
import ./svg { Font }
import ./symbols
import ./timeline

const right_margin = 28

// The room between the material's cards and the edges of its band.
const band_margin = 12

pub fn draw(factory: Factory, figured: Analysis) -> Text {
  // The timeline's proof carries on to the steps that are drawn.
  claim before timeline.steps(branch, _, _) { branch == figured.lead_time.branch }

  claim before ladder.draw_step(step, _, _) {
    any layout.lay_out returned laid_out {
      step.stage < laid_out.boxes.size and timeline.is_beneath(step, laid_out.boxes[step.stage])
    }
  }

  map = layout.lay_out(factory, figured)
  steps = timeline.steps(figured.lead_time.branch, factory.stages, map.boxes)
  floor = timeline.floor(map.boxes)

  summary = header.summarize(factory, figured)
  totals = ladder.totals(figured)
  totals_left = map.boxes[0].left
  width = max(
    max(map.right, totals_left + ladder.totals_width(totals) + right_margin),
    left_margin + max(summary.width(), legend.width()) + right_margin,
  )

  time_bottom = floor + ladder.height
  var parts: List<Html> = [
    legend.bands(map.material_top - band_margin, floor + 2 * band_margin, time_bottom, width),
    legend.draw(time_bottom),
    summary.draw(width - right_margin),
    ladder.guides(steps, map.boxes),
  ]

  // The slowest branch goes over the others where they merge.
  for line in map.material.sorted_by(line => line.is_slowest) { parts.push(material(line, map)) }
  for line in map.orders { parts.push(order(line, map)) }
  for box in map.boxes { parts.push(symbols.draw(box)) }
  parts += [ladder.draw(steps, factory, figured), ladder.draw_totals(totals, totals_left, floor)]
  svg.document(factory.title, width, time_bottom + legend.height, parts)
}

fn material(line: MaterialLine, map: Layout) -> Html {
  var points = copy line.points
  points[0].x -= symbols.inset(map.boxes[line.flow.from])
  points[points.size - 1].x += symbols.inset(map.boxes[line.flow.to])

  arrow = svg.arrow(points, symbols.material_pen(line.is_slowest))
  if line.quantity.is_empty() { return arrow }
  font = Font { size: layout.quantity_font, is_bold: true }
  Html.join([arrow, svg.text(line.quantity, points[0].x + 6, points[0].y - 9, font)])
}

fn order(line: OrderLine, map: Layout) -> Html {
  // The line starts behind its sender's roof, which doesn't fill its box.
  var points = copy line.points
  points[0].y += map.boxes[line.from].card.shape.roof
  svg.arrow(points, symbols.order_pen(line.sender))
}
