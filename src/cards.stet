// Decides what's written on the card in each cell, and how much room that takes.
import ./analysis { Analysis, Workload }
import ./factory { Factory, Instruction, Party, Process }
import ./figures
import ./flags { Flag }
import ./fraction { Fraction }
import ./grid { Content }
import ./lettering

pub const heading_font = 13
pub const heading_spacing = 16
pub const line_font = 12
pub const line_spacing = 16
pub const padding = 8
pub const flag_font = 11
pub const flag_height = 22
pub const sender_indent = 13

// `roof` is the height of what's drawn above the heading, and text wraps to fit `usual_width`.
pub table Shape | roof: Int | least_width: Int | usual_width: Int {
  process       | 0         | 132              | 156
  stock         | 44        | 84               | 116
  company       | 16        | 104              | 140
  planner       | 0         | 132              | 156
  repeat        | 0         | 84               | 132
}

pub type Line =
  | figure(label: Text, value: Text)
  | remark(Text)
  | result(Text)
  | sender(name: Text, key: Party?)  // the first line of a name has a key to its arrow's color
  | means(Text)
  | told_by

// `tooltip` has the figures with no rounding.
pub data Card {
  shape: Shape,
  heading: List<Text>,
  lines: List<Line>,
  tooltip: Text,
  flag: Flag? = none,
  is_overloaded: Bool = false,
}

pub fn card_for(content: Content, factory: Factory, analysis: Analysis) -> Card {
  match content {
    :stage(at) => stage_card(at, factory, analysis)
    :planner(at) => {
      planner = factory.planners[at]
      new_card(:planner, planner.name, told_by(planner.instructions, factory))
    }
    :repeat(at) => {
      next = analysis.lead_time.onward[at].next else panic("the customer is never repeated")
      remarks = wrap("Shared: see it at {factory.stages[next].name}", line_font, :repeat)
      new_card(:repeat, factory.stages[at].name, remarks.map(text => Line.remark(text)))
    }
  }
}

fn stage_card(at: Size, factory: Factory, analysis: Analysis) -> Card {
  stage = factory.stages[at]
  rate = per_day(analysis.demands[at])
  var card = match stage.role {
    :process(process) => new_card(:process, stage.name, given(process))
    :stock(count) => new_card(:stock, stage.name, [
      :remark("{figures.number(count)} in stock"),
      :remark("÷ {rate}"),
      :result(figures.counted(analysis.days[at], "day")),
    ])
    :supplier(none) => new_card(:company, stage.name, [:remark("Supplies {rate}")])
    :supplier(some(days)) => new_card(:company, stage.name, [
      :remark("Supplies {rate}"),
      :result("Delivers in {figures.counted(days, "day")}"),
    ])
    :customer(_) => new_card(:company, stage.name, [:result("Buys {rate}")])
  }

  if analysis.workload(factory, at) is some(workload) {
    card.lines += worked_out(workload)
    card.is_overloaded = workload.is_overloaded()
  }

  card.lines += told_by(stage.instructions, factory)
  card.flag = flags.flag_for(stage)
  card.tooltip += ": exactly {figures.exact(analysis.demands[at])} a day"
  card
}

fn per_day(parts: Fraction) -> Text { "{figures.number(parts)} a day" }

// What the description says about a process.
fn given(process: Process) -> List<Line> {
  var lines: List<Line> = [:figure("Work", figures.clock_time(process.seconds))]
  if process.stations is some(count) { lines.push(:figure("Stations", figures.number(count))) }
  if process.uptime is some(uptime) { lines.push(:figure("Uptime", figures.percent(uptime))) }
  if process.scrap is some(scrap) { lines.push(:figure("Scrap", figures.percent(scrap))) }
  if process.changeover is some(changeover) {
    time = figures.clock_time(changeover.seconds)
    lines.push(:figure("Changeover", "{time} every {figures.number(changeover.parts)}"))
  }

  lines
}

// What follows for it from the customer's demand.
fn worked_out(workload: Workload) -> List<Line> {
  var lines: List<Line> = [:figure("Demand", per_day(workload.demand))]
  if workload.process.scrap is not none {
    lines.push(:figure("Starts", per_day(workload.starts())))
  }

  if workload.load is some(load) {
    lines += [
      :figure("Takt", figures.clock_time(workload.takt_seconds())),
      :figure("Load", figures.percent(load)),
    ]
  }

  lines
}

fn new_card(shape: Shape, name: Str, take lines: List<Line>) -> Card {
  Card { shape, heading: wrap(name, heading_font, shape), lines, tooltip: name }
}

fn wrap(text: Str, font_size: Int, shape: Shape) -> List<Text> {
  lettering.wrap(text, font_size, shape.usual_width - 2 * padding)
}

fn told_by(instructions: [Instruction], factory: Factory) -> List<Line> {
  if instructions.is_empty() { return [] }
  var lines: List<Line> = [:told_by]
  for instruction in instructions {
    for index, text in wrap(factory.name_of(instruction.sender), line_font, :process) {
      lines.push(:sender(text, if index == 0 { instruction.sender } else { none }))
    }

    for text in wrap(instruction.means, line_font, :process) { lines.push(:means(text)) }
  }

  lines
}

fn Line.width(self) -> Int {
  match self {
    :figure(label, value) => lettering.width("{label}  {value}", line_font)
    :remark(text) | :result(text) => lettering.width(text, line_font)
    :sender(text, _) | :means(text) => sender_indent + lettering.width(text, line_font)
    :told_by => 0  // It's narrower than any card.
  }
}

// The words on the red bands at the card's foot, from the top down.
pub fn Card.bands(self) -> List<Text> {
  var labels = List<Text>()
  if @flag is some(flag) { labels.push(flag.label) }
  if @is_overloaded { labels.push("Overloaded") }
  labels
}

pub fn Card.width(self) -> Int {
  var widest = 0
  for label in @bands() { widest = max(widest, lettering.width(label, flag_font)) }
  for text in @heading { widest = max(widest, lettering.width(text, heading_font)) }
  for line in @lines { widest = max(widest, line.width()) }
  max(widest + 2 * padding, @shape.least_width)
}

// How far below the card's top its heading ends.
pub fn Card.heading_bottom(self) -> Int {
  @shape.roof + @heading.size * heading_spacing + if @shape is :process { 14 } else { padding }
}

pub fn Card.lines_top(self) -> Int {
  @heading_bottom() + if @shape is :process { 4 } else { 0 }
}

pub fn Card.height(self) -> Int {
  @lines_top() + @lines.size * line_spacing + padding + @bands().size * flag_height
}
