// Draws a whole map.
import markup
import ./analysis
import ./factory { Factory }
import ./layout { Layout, MaterialLine, left_margin }
import ./lettering
import ./svg { Font, Pen, ink }
import ./symbols

const title_font = 24
const side_branch_color = "#8792a0"

pub fn draw(factory: Factory) -> Text {
  figured = analysis.analyze(factory)
  map = layout.lay_out(factory, figured)
  width = max(map.right, 2 * left_margin + lettering.width(factory.title, title_font))

  // The slowest branch goes over the others where they merge.
  var parts: List<Html> = [
    svg.text(factory.title, left_margin, 44, Font { size: title_font, is_bold: true }),
  ]
  for line in map.material.sorted_by(line => line.is_slowest) { parts.push(material(line, map)) }
  for box in map.boxes { parts.push(symbols.draw(box)) }
  svg.document(factory.title, width, map.bottom, parts)
}

fn material_pen(is_slowest: Bool) -> Pen {
  if is_slowest { Pen { color: ink, width: 4 } } else { Pen { color: side_branch_color, width: 3 } }
}

fn material(line: MaterialLine, map: Layout) -> Html {
  start = line.points[0]
  var points = copy line.points
  points[0].x -= symbols.inset(map.boxes[line.flow.from])
  points[points.size - 1].x += symbols.inset(map.boxes[line.flow.to])

  arrow = svg.arrow(points, material_pen(line.is_slowest))
  if line.quantity.is_empty() { return arrow }
  font = Font { size: layout.quantity_font, is_bold: true }
  Html.join([arrow, svg.text(line.quantity, start.x + 4, start.y - 9, font)])
}
