// Draws each card as its usual value stream symbol.
import markup
import ./cards { Line, Shape, flag_height, heading_spacing, line_font, line_spacing, padding }
import ./factory { Party }
import ./layout { Box }
import ./svg { Font, Pen, ink, muted, paper }

pub const work_color = "#1b7f5c"
pub const wait_color = "#f5b83d"
pub const wait_ink = "#8a5300"
pub const flag_color = "#c62828"

const planner_colors: List<Text> = ["#1d63c9", "#c0308c", "#0b8a9c", "#6b7a12", "#6d4c33"]
const customer_color = "#d2600a"
const signal_color = "#7a45c2"
const side_branch_color = "#8792a0"

const triangle_half_width = 26
const band_gap = 1

pub fn material_pen(is_slowest: Bool) -> Pen {
  if is_slowest { Pen { color: ink, width: 4 } } else { Pen { color: side_branch_color, width: 3 } }
}

// Orders from the shop floor, such as kanban cards, are dashed.
pub fn order_pen(sender: Party) -> Pen {
  match sender {
    :planner(at) => Pen { color: planner_colors[at % planner_colors.size], width: 2 }
    :stage(0) => Pen { color: customer_color, width: 2 }
    :stage(_) => Pen { color: signal_color, width: 2, is_dashed: true }
  }
}

// How far inside its box a material line has to go to reach the symbol.
pub fn inset(box: Box) -> Int {
  if box.card.shape is :stock { (box.right - box.left) / 2 - triangle_half_width } else { 0 }
}

pub fn draw(box: Box) -> Html {
  card = box.card
  var parts: List<Html> = [outline(box)]

  heading_font = Font {
    size: cards.heading_font,
    color: if card.shape is :process { paper } else { ink },
    is_bold: true,
  }

  for index, words in card.heading {
    baseline = box.top + card.shape.roof + 19 + index * heading_spacing
    parts.push(svg.text(words, box.middle(), baseline, heading_font, :middle))
  }

  for index, line in card.lines {
    parts.push(draw_line(line, box, box.top + card.lines_top() + 12 + index * line_spacing))
  }

  if not card.bands().is_empty() { parts.push(draw_bands(box)) }
  svg.group(card.shape.name, card.tooltip, parts)
}

fn border(box: Box) -> Text { "M{box.left} {box.top}H{box.right}V{box.bottom}H{box.left}Z" }

fn outline(box: Box) -> Html {
  pen = Pen { color: ink, width: 1 }
  match box.card.shape {
    :process => Html.join([
      svg.path(border(box), pen, paper),
      svg.rectangle(box.left, box.top, box.right, box.top + box.card.heading_bottom(), work_color),
    ])
    :stock => triangle(box)
    :company => svg.path(sawtooth(box), pen, "#e9edf2")
    :planner => {
      :planner(at) = box.content else panic("only a planner has this shape")
      svg.path(border(box), order_pen(:planner(at)), paper)
    }
    :repeat => svg.path(border(box), Pen { color: muted, width: 1, is_dashed: true }, paper)
  }
}

// The "I" stands for inventory.
fn triangle(box: Box) -> Html {
  height = Shape.stock.roof
  commands = "M{box.middle()} {box.top}l{triangle_half_width} {height}h{-2 * triangle_half_width}Z"
  letter = "M{box.middle() - 4} {box.top + 20}h8m-4 0v17m-4 0h8"
  pen = Pen { color: wait_ink, width: 2 }
  Html.join([svg.path(commands, pen, wait_color), svg.path(letter, pen)])
}

// An even number of teeth puts a peak in the middle, where orders arrive.
fn sawtooth(box: Box) -> Text {
  teeth = 4
  eaves = box.top + Shape.company.roof
  var commands = "M{box.left} {box.bottom}V{eaves}"
  for tooth in 1..=teeth {
    commands += "L{box.left + (box.right - box.left) * tooth / teeth} {box.top}V{eaves}"
  }

  "{commands}V{box.bottom}Z"
}

fn draw_line(line: Line, box: Box, baseline: Int) -> Html {
  plain = Font { size: line_font }
  quiet = Font { size: line_font, color: muted }
  bold = Font { size: line_font, is_bold: true }
  indent = box.left + padding + cards.sender_indent
  match line {
    :figure(label, value) => Html.join([
      svg.text(label, box.left + padding, baseline, quiet),
      svg.text(value, box.right - padding, baseline, bold, :end),
    ])
    :remark(words) => svg.text(words, box.middle(), baseline, quiet, :middle)
    :result(words) => svg.text(words, box.middle(), baseline, bold, :middle)
    :sender(name, some(sender)) => Html.join([
      svg.dot(box.left + padding + 4, baseline - 4, order_pen(sender).color),
      svg.text(name, indent, baseline, plain),
    ])
    :sender(name, none) => svg.text(name, indent, baseline, plain)
    :means(words) => svg.text(words, indent, baseline, quiet)
    :told_by =>
      svg.text("TOLD BY", box.left + padding, baseline + 1, Font { size: 9, color: muted })
  }
}

// A process with no instructions has a broken border, so the two flags differ at a glance.
fn draw_bands(box: Box) -> Html {
  font = Font { size: cards.flag_font, color: paper, is_bold: true }
  labels = box.card.bands()
  var bands = List<Html>(), words = List<Html>()
  for index, label in labels {
    bottom = box.bottom - (labels.size - 1 - index) * flag_height
    top = bottom - flag_height + if index == 0 { 0 } else { band_gap }
    bands.push(svg.rectangle(box.left, top, box.right, bottom, flag_color))
    words.push(svg.text(label, box.middle(), bottom - 7, font, :middle))
  }

  pen = Pen { color: flag_color, width: 3, is_dashed: box.card.flag == :uninstructed }
  Html.join(bands + [svg.path(border(box), pen)] + words)
}
