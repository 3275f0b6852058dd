// The few SVG shapes that a map is made of. They use attributes and no stylesheet, which office
// programs don't always read.
import markup
import ./layout { Point }

pub const ink = "#1f2933"
pub const muted = "#5b6675"
pub const paper = "#ffffff"

const corner_radius = 6
const arrow_length = 10

pub type Anchor = start | middle | end

pub data Font { size: Int, color: Text = ink, is_bold: Bool = false }

pub data Pen { color: Text, width: Int, is_dashed: Bool = false }

pub fn text(words: Str, x: Int, baseline: Int, font: Font, anchor: Anchor = :start) -> Html {
  weight = if font.is_bold { "bold" } else { "normal" }
  """
    <text x="{x}" y="{baseline}" font-size="{font.size}" font-weight="{weight}" fill="{font.color}" text-anchor="{anchor.name}">{words}</text>

    """
}

// Draws text that reads upward, centered on a point.
pub fn sideways_text(words: Str, x: Int, y: Int, font: Font) -> Html {
  "<g transform='rotate(-90 {x} {y})'>{text(words, x, y, font, :middle)}</g>\n"
}

pub fn rectangle(left: Int, top: Int, right: Int, bottom: Int, fill: Str) -> Html {
  "<rect x='{left}' y='{top}' width='{right - left}' height='{bottom - top}' fill='{fill}'/>\n"
}

pub fn dot(x: Int, y: Int, fill: Str) -> Html {
  "<circle cx='{x}' cy='{y}' r='4' fill='{fill}'/>\n"
}

pub fn path(commands: Str, pen: Pen, fill: Str = "none") -> Html {
  dashes = if pen.is_dashed { "6 4" } else { "none" }
  """
    <path d="{commands}" fill="{fill}" stroke="{pen.color}" stroke-width="{pen.width}" stroke-dasharray="{dashes}" stroke-linejoin="round"/>

    """
}

pub fn group(class: Str, tooltip: Str, parts: [Html]) -> Html {
  "<g class='{class}'><title>{tooltip}</title>\n{parts}</g>\n"
}

// Draws a line of level and upright segments, with round corners and a head at its last point.
pub fn arrow(points: [Point], pen: Pen) -> Html {
  require points.size >= 2

  var commands = "M{points[0].x} {points[0].y}"
  for at in 1..points.size - 1 {
    corner = points[at]
    radius = min(
      corner_radius,
      min(distance(corner, points[at - 1]), distance(corner, points[at + 1])) / 2,
    )
    before = toward(corner, points[at - 1], radius)
    after = toward(corner, points[at + 1], radius)
    commands += "L{before.x} {before.y}Q{corner.x} {corner.y} {after.x} {after.y}"
  }

  tip = points[points.size - 1]
  base = toward(tip, points[points.size - 2], arrow_length)
  spread = 3 + pen.width
  (dx, dy) = if base.y == tip.y { (0, spread) } else { (spread, 0) }
  head = "M{tip.x} {tip.y}L{base.x + dx} {base.y + dy}L{base.x - dx} {base.y - dy}Z"
  "{path("{commands}L{base.x} {base.y}", pen)}<path d='{head}' fill='{pen.color}'/>\n"
}

fn distance(from: Point, to: Point) -> Int { (to.x - from.x).abs() + (to.y - from.y).abs() }

fn toward(from: Point, to: Point, length: Int) -> Point {
  Point { x: from.x + (to.x - from.x).sign() * length, y: from.y + (to.y - from.y).sign() * length }
}

pub fn document(title: Str, width: Int, height: Int, parts: [Html]) -> Text {
  picture: Html = """
    <svg xmlns="http://www.w3.org/2000/svg" width="{width}" height="{height}" viewBox="0 0 {width} {height}" font-family="Helvetica, Arial, 'Liberation Sans', sans-serif">
    <title>{title}</title>
    {rectangle(0, 0, width, height, paper)}{parts}</svg>

    """
  picture.xml()
}

expect text("a < b & c", 1, 2, Font { size: 9 }).text().contains(">a &lt; b &amp; c</text>")

test "an arrow rounds its corners, and its line stops at its head" {
  points = [Point { x: 0, y: 0 }, Point { x: 40, y: 0 }, Point { x: 40, y: 30 }]
  drawn = arrow(points, Pen { color: ink, width: 2 })
  expect drawn.text().contains("M0 0L34 0Q40 0 40 6L40 20")
    and drawn.text().contains("M40 30L45 20L35 20Z")
}
