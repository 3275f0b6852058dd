// Reads a finished SVG back as shapes, so that tests can look at what a viewer would show. It uses
// none of the program's code.
import html { Tag }

pub data Spot { x: Int, y: Int }
pub data Area { left: Int, top: Int, right: Int, bottom: Int }

// A rectangle, a circle or a path. A curve is taken as going through its corner.
pub data Figure { tag: Text, spots: List<Spot>, fill: Text, stroke: Stroke? }
pub data Stroke { color: Text, width: Int, is_dashed: Bool }

pub data Label { words: Text, area: Area, color: Text }

pub data Group {
  class: Text,
  tooltip: Text = "",
  figures: List<Figure> = [],
  labels: List<Label> = [],
}

// `loose` is what's in no group, and its tooltip is the picture's title.
pub data Picture { page: Area, loose: Group, groups: List<Group> }

// Any other attribute could move or hide a shape without these tests knowing.
const understood = """
  xmlns viewbox class x y cx cy r d width height fill font-family font-size font-weight text-anchor
  stroke stroke-width stroke-dasharray stroke-linejoin
  """

pub fn read(svg: Str) -> Picture {
  var page = Area { left: 0, top: 0, right: 0, bottom: 0 }, groups = List<Group>()
  var open_tags = List<Tag>(), open_groups: List<Group> = [Group { class: "" }], words = ""
  for token in html.tokens(svg) {
    edit group = open_groups.last() else panic("the picture itself is always open")
    match token {
      :start(tag) if tag.is_self_closing => group.figures.push(figure(tag))
      :start(tag) => {
        words = ""
        open_tags.push(tag)
        if tag.name == "svg" { page = page_of(tag) }
        if tag.name == "g" { open_groups.push(Group { class: class_of(tag) }) }
      }
      :text(text) => words += text
      :end(name) => {
        tag = open_tags.pop() else panic("</{name}> closes nothing")
        if tag.name != name { panic("</{name}> closes <{tag.name}>") }
        if name == "title" { group.tooltip = words }
        if name == "text" { group.labels.push(label(tag, words)) }
        if name == "g" { groups.push(open_groups.pop() else panic("a group is open")) }
      }
      :comment(_) => panic("a map has no comments")
    }
  }

  if not open_tags.is_empty() { panic("a tag is never closed") }
  Picture { page, loose: open_groups[0], groups }
}

fn attribute(tag: Tag, name: Str) -> Text {
  for (other, _) in tag.attributes {
    if not understood.words().has(other) { panic("<{tag.name}> has {other}") }
  }

  tag.get(name) else panic("<{tag.name}> has no {name}")
}

fn number(tag: Tag, name: Str) -> Int {
  attribute(tag, name).to_int() else panic("<{tag.name}>'s {name} isn't a number")
}

fn page_of(tag: Tag) -> Area {
  (right, bottom) = (number(tag, "width"), number(tag, "height"))
  if attribute(tag, "viewbox") != "0 0 {right} {bottom}" { panic("the picture is scaled") }
  Area { left: 0, top: 0, right, bottom }
}

// The bands' captions are turned on their sides, in groups that have no class.
fn class_of(tag: Tag) -> Text {
  if tag.get("class") is none { "sideways" } else { attribute(tag, "class") }
}

fn figure(tag: Tag) -> Figure {
  spots: List<Spot> = match tag.name {
    "path" => trace_path(attribute(tag, "d"))
    "circle" => [Spot { x: number(tag, "cx"), y: number(tag, "cy") }]
    "rect" => {
      (x, y) = (number(tag, "x"), number(tag, "y"))
      (width, height) = (number(tag, "width"), number(tag, "height"))
      if width < 0 or height < 0 { panic("a rectangle is inside out") }
      [Spot { x, y }, Spot { x: x + width, y: y + height }]
    }
    else => panic("a map has no <{tag.name}>")
  }

  stroke = tag.get("stroke").map(color => Stroke {
    color,
    width: number(tag, "stroke-width"),
    is_dashed: attribute(tag, "stroke-dasharray") != "none",
  })

  Figure { tag: tag.name, spots, fill: attribute(tag, "fill"), stroke }
}

fn trace_path(commands: Str) -> List<Spot> {
  var spaced = ""
  for byte in commands.bytes {
    spaced += "{if byte.is_letter() { ";" } else { "" }}{Char(byte)}"
  }

  var spots = List<Spot>()
  for command in spaced.split(';').list()[1..] {
    at = spots.last() else Spot { x: 0, y: 0 }
    numbers = command[1..].words().map(word => word.to_int() else panic("a path has {word}"))
    match (command[0], numbers) {
      ('M' | 'L', [x, y]) => spots.push(Spot { x, y })
      ('m' | 'l', [x, y]) => spots.push(Spot { x: at.x + x, y: at.y + y })
      ('H', [x]) => spots.push(Spot { x, y: at.y })
      ('h', [x]) => spots.push(Spot { x: at.x + x, y: at.y })
      ('V', [y]) => spots.push(Spot { x: at.x, y })
      ('v', [y]) => spots.push(Spot { x: at.x, y: at.y + y })
      ('Q', [a, b, x, y]) => spots += [Spot { x: a, y: b }, Spot { x, y }]
      ('Z', []) => {}
      else => panic("a path has {command}")
    }
  }

  spots
}

// The real widths of bold Helvetica and Arial, in thousandths of the font's size. Some are rounded
// up.
const letter_widths: List<(Int, Text)> = [
  (280, " ',./I\\ijl·|"),
  (333, "!()-:;[]`ft"),
  (389, "*r\{}"),
  (556, "\"#$0123456789J_aceksvxyz÷≈"),
  (611, "+<=>?FLTZ^bdghnopqu~×"),
  (722, "&ABCDEHKNPRSUVXY"),
  (778, "GOQw"),
  (975, "%@MWm"),
]

pub fn letter_width(letter: Char) -> Int {
  letter_widths.first_where(((_, letters)) => letters.contains("{letter}"))?.0 else 1000
}

// A label's area reaches from its baseline to the top of its capitals.
fn label(tag: Tag, words: Str) -> Label {
  size = number(tag, "font-size")
  width = words.char_list().sum(letter_width) * size / 2000 * 2
  left = number(tag, "x") - match attribute(tag, "text-anchor") {
    "start" => 0
    "middle" => width / 2
    "end" => width
    else => panic("a label has an unknown anchor")
  }

  bottom = number(tag, "y")
  area = Area { left, top: bottom - size * 3 / 4, right: left + width, bottom }
  Label { words, area, color: attribute(tag, "fill") }
}

pub fn around(spots: [Spot]) -> Area {
  (xs, ys) = (spots.map(spot => spot.x).sorted(), spots.map(spot => spot.y).sorted())
  Area { left: xs[0], top: ys[0], right: xs[xs.size - 1], bottom: ys[ys.size - 1] }
}

pub fn Area.middle(self) -> Int { (@left + @right) / 2 }

pub fn Area.holds(self, other: Area) -> Bool {
  @left <= other.left and other.right <= @right and @top <= other.top and other.bottom <= @bottom
}

// An area may be a line. Two that only touch don't overlap.
pub fn Area.overlaps(self, other: Area) -> Bool {
  @left < other.right and other.left < @right and @top < other.bottom and other.top < @bottom
}

pub fn Figure.area(self) -> Area { around(@spots) }

pub fn Group.parts(self) -> List<Area> {
  @figures.map(shape => shape.area()) + @labels.map(text => text.area)
}

// The smallest area that holds all of the group.
pub fn Group.area(self) -> Area {
  around(@parts().flat_map(piece => [
    Spot { x: piece.left, y: piece.top },
    Spot { x: piece.right, y: piece.bottom },
  ]))
}

pub fn Group.words(self) -> List<Text> { @labels.map(text => text.words) }

// A stage's tooltip has its name, and then a colon and its demand.
pub fn Group.name(self) -> Text { @tooltip.cut(':').0 }

pub fn Picture.all(self, classes: Str) -> List<Group> {
  @groups.filter(group => classes.words().has(group.class))
}

// Each step's name and time, as in "Legs 4 days".
pub fn Picture.timeline(self) -> List<Text> {
  @all("step").map(step => "{step.name()} {step.words()[0]}")
}

pub fn Picture.totals(self) -> List<Text> { @all("totals")[0].words() }

// The header's lines come first: the title, the headline and the details.
pub fn Picture.headline(self) -> Text { @loose.words()[1] }
pub fn Picture.details(self) -> Text { @loose.words()[2] }

pub fn Picture.cards(self) -> List<Group> { @all("process stock company planner repeat") }

pub fn Picture.card(self, name: Str) -> Group {
  [found] = @groups.filter(group => {
    group.class is "process" | "stock" | "company" | "planner" and group.name() == name
  }) else panic("{name} doesn't have exactly one card")

  found
}

// The one card whose symbol a spot is on, give or take a pixel.
pub fn Picture.card_at(self, spot: Spot) -> Group {
  near = Area { left: spot.x - 2, top: spot.y - 1, right: spot.x + 2, bottom: spot.y + 1 }
  [found] = @cards().filter(card => card.figures[0].area().overlaps(near))
    else panic("there isn't exactly one card at {spot}")
  found
}

// The last spot is the tip of its head.
pub data Arrow { spots: List<Spot>, stroke: Stroke }

// An arrow is a line that's followed by a filled head of the same color.
pub fn Group.arrows(self) -> List<Arrow> {
  var found = List<Arrow>()
  for at in 1..max(@figures.size, 1) {
    (line, head) = (@figures[at - 1], @figures[at])
    stroke = line.stroke else continue
    if head.tag == "path" and head.stroke is none and head.fill == stroke.color {
      found.push(Arrow { spots: line.spots + [head.spots[0]], stroke })
    }
  }

  found
}

pub fn Arrow.tail(self) -> Spot { @spots[0] }
pub fn Arrow.tip(self) -> Spot { @spots[@spots.size - 1] }

pub fn Arrow.segments(self) -> List<Area> {
  List.filled_by(@spots.size - 1, at => around(@spots[at..at + 2]))
}
