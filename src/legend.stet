// Names the map's three bands, and explains its lines and marks.
import markup
import ./layout { Point, left_margin, top_margin }
import ./lettering
import ./svg { Font, Pen, muted }
import ./symbols { wait_color, work_color }

pub const height = 44

const font_size = 12
const sample_width = 32
const entry_gap = 14

type Sample = arrow(Pen) | bar(color: Text) | mark(Text)
data Entry { sample: Sample, meaning: Text }

const entries: List<Entry> = [
  Entry { sample: :arrow(symbols.material_pen(is_slowest: true)), meaning: "Slowest branch" },
  Entry { sample: :arrow(symbols.material_pen(is_slowest: false)), meaning: "Parallel branch" },
  Entry { sample: :arrow(symbols.order_pen(:planner(0))), meaning: "Order, in its sender's color" },
  Entry { sample: :arrow(symbols.order_pen(:stage(1))), meaning: "Shop floor signal" },
  Entry { sample: :bar(wait_color), meaning: "Waiting" },
  Entry { sample: :bar(work_color), meaning: "Working" },
  Entry { sample: :mark("×4"), meaning: "Parts in each" },
  Entry { sample: :mark("≈"), meaning: "Rounded" },
]

fn Entry.width(self) -> Int {
  sample_width + 6 + lettering.width(@meaning, font_size) + entry_gap
}

pub fn width() -> Int { entries.sum(entry => entry.width()) }

pub fn draw(top: Int) -> Html {
  var parts = List<Html>(), left = left_margin
  y = top + height / 2
  for entry in entries {
    right = left + sample_width
    parts.push(match entry.sample {
      :arrow(pen) => svg.arrow([Point { x: left, y }, Point { x: right, y }], pen)
      :bar(color) => svg.rectangle(left, y - 3, right, y + 3, color)
      :mark(mark) => svg.text(mark, right, y + 4, Font { size: font_size, is_bold: true }, :end)
    })

    parts.push(svg.text(entry.meaning, right + 6, y + 4, Font { size: font_size, color: muted }))
    left += entry.width()
  }

  svg.group("legend", "Legend", parts)
}

// The bands end at the three heights, and go right across the picture.
pub fn bands(orders_bottom: Int, material_bottom: Int, time_bottom: Int, right: Int) -> Html {
  Html.join([
    band("ORDERS", top_margin, orders_bottom, right, "#f1f5fb"),
    band("MATERIAL", orders_bottom, material_bottom, right, svg.paper),
    band("TIME", material_bottom, time_bottom, right, "#f6f7f9"),
  ])
}

fn band(caption: Str, top: Int, bottom: Int, right: Int, fill: Str) -> Html {
  font = Font { size: 11, color: muted, is_bold: true }
  Html.join([
    svg.rectangle(0, top, right, bottom, fill),
    svg.sideways_text(caption, 30, (top + bottom) / 2, font),
  ])
}
