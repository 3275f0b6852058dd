// Draws the timeline's steps, and the totals at its end.
import markup
import ./analysis { Analysis }
import ./cards { line_font }
import ./factory { Factory }
import ./figures
import ./layout { Box }
import ./lettering
import ./svg { Font, Pen, ink, muted, paper }
import ./symbols { wait_color, wait_ink, work_color }
import ./timeline { Step, clearance, step_height }

// From the lowest box to the end of the timeline's band.
pub const height = clearance + step_height + 48

const total_font = 13
const total_spacing = 26
const total_padding = 10

// Tints each step's column, from its card down, so that the eye connects the two.
pub fn guides(steps: [Step], boxes: [Box]) -> Html {
  Html.join(steps.map(step => {
    tint = if step.activity is :work { "#e2f3ec" } else { "#fef3d9" }
    svg.rectangle(step.left, boxes[step.stage].top, step.right, step.y, tint)
  }))
}

pub fn draw(steps: [Step], factory: Factory, figured: Analysis) -> Html {
  var parts = List<Html>()
  for at in 1..steps.size {
    (before, after) = (steps[at - 1], steps[at])
    riser = "M{before.right} {before.y}H{(before.right + after.left) / 2}V{after.y}H{after.left}"
    parts.push(svg.path(riser, Pen { color: ink, width: 2 }))
  }

  for step in steps { parts.push(draw_step(step, factory, figured)) }
  Html.join(parts)
}

// The label's words are on the card above too, so it fits the card's width.
fn draw_step(step: Step, factory: Factory, figured: Analysis) -> Html {
  claim svg.rectangle called
  claim before svg.rectangle(left, top, right, bottom, _) {
    left == step.left and right == step.right and top + bottom == 2 * step.y
  }

  stage = factory.stages[step.stage]
  middle = (step.left + step.right) / 2
  (label, baseline, line_color, text_color) = if stage.role is :process(process) {
    (figures.clock_time(process.seconds), step.y + 22, work_color, work_color)
  } else {
    (figures.counted(figured.days[step.stage], "day"), step.y - 11, wait_color, wait_ink)
  }

  font = Font { size: line_font + 1, color: text_color, is_bold: true }
  svg.group("step", stage.name, [
    svg.rectangle(step.left, step.y - 3, step.right, step.y + 3, line_color),
    svg.text(label, middle, baseline, font, :middle),
  ])
}

pub data Total { label: Text, value: Text, color: Text }

pub fn totals(figured: Analysis) -> List<Total> {
  [
    Total {
      label: "Waiting",
      value: figures.counted(figured.waiting_days, "day"),
      color: wait_ink,
    },
    Total { label: "Working", value: figures.clock_time(figured.work_seconds), color: work_color },
    Total { label: "Lead time", value: figures.counted(figured.lead_time.days, "day"), color: ink },
  ]
}

pub fn totals_width(rows: [Total]) -> Int {
  widest = rows.map(row => lettering.width("{row.label}    {row.value}", total_font)).max() else 0
  widest + 2 * total_padding
}

// `floor` is the bottom of the lowest box.
pub fn draw_totals(rows: [Total], left: Int, floor: Int) -> Html {
  right = left + totals_width(rows)
  top = floor + clearance + (step_height - rows.size * total_spacing) / 2
  var parts = List<Html>()
  for index, row in rows {
    row_top = top + index * total_spacing
    border = "M{left} {row_top}H{right}v{total_spacing}H{left}Z"
    font = Font { size: total_font, color: row.color, is_bold: true }
    parts += [
      svg.path(border, Pen { color: ink, width: 1 }, paper),
      svg.text(row.label, left + total_padding, row_top + 18, Font {
        size: total_font,
        color: muted,
      }),
      svg.text(row.value, right - total_padding, row_top + 18, font, :end),
    ]
  }

  svg.group("totals", "Along the slowest branch", parts)
}
