// These tests read the finished SVG, and use none of the layout's own positions.
import ./reader
import ./samples { Sample }

// A group's tooltip up to any colon, which is a stage's name, and all that the group holds.
data Group { name: Text, body: Text }

fn groups(picture: Str, class: Str) -> List<Group> {
  picture.split_text("<g class='{class}'><title>")
    .list()[1..]
    .map(rest => Group { name: rest.cut('<').0.cut(':').0, body: rest.cut_text("</g>").0 })
}

fn number_after(text: Str, prefix: Str) -> Int {
  rest = text.cut_text(prefix).1 else panic("the SVG has no {prefix}")
  rest.cut('"').0.to_int() else panic("{prefix} isn't followed by a number")
}

fn texts(group: Group) -> List<Text> {
  group.body.lines()
    .filter_map(line => line.strip_suffix("</text>")?.cut_last('>').1)
    .map(words => "{words}")
}

// A card's first text is its heading, and a step's is its label. Both are centered.
fn middle(group: Group) -> Int { number_after(group.body, "<text x=\"") }
fn baseline(group: Group) -> Int { number_after(group.body, " y=\"") }

const chair: [u8] = embed "../examples/chair.vsm"

test "the chair's timeline follows its legs, and leaves out its cushions" {
  picture = draw(reader.read(chair.utf8_lossy()))
  expect groups(picture, "step").map(step => "{step.name} {texts(step)[0]}") == [
    "Steel tubes 6 days",
    "Cut and bend 45 s",
    "Legs 4 days",
    "Weld frame 3 min 30 s",
    "Frames 2.5 days",
    "Assemble 5 min 45 s",
    "Finished chairs 2.5 days",
  ]
  expect texts(groups(picture, "totals")[0])
    == ["Waiting", "15 days", "Working", "10 min", "Lead time", "≈15.02 days"]
}

test "the legend fits on even the smallest map" {
  picture = draw(reader.read("customer A\ndemand 1 per day\nstock B\ncount 1\nfeeds A"))
  key = groups(picture, "legend")[0]
  expect texts(key).has("Slowest branch") and texts(key).has("Rounded")
  last = key.body.lines().last() else panic("the legend has lines")
  expect number_after(last, "<text x=\"") + 60 < number_after(picture, "width=\"")
}

test "each step is beneath its own card, with no card between them" (drawn: List<Sample>) {
  picture = draw(reader.read(samples.describe(samples.items(drawn))))
  stages = groups(picture, "process") + groups(picture, "stock")
  everything = stages + groups(picture, "company") + groups(picture, "repeat")
  steps = groups(picture, "step")
  expect steps.map(middle).is_sorted()

  for step in steps {
    card = stages.first_where(stage => stage.name == step.name) else panic("a step has no card")
    expect middle(step) == middle(card)
    expect baseline(card) < baseline(step) < number_after(picture, "height=\"")
    expect texts(card).has(texts(step)[0])
    expect not everything.any(
      other => middle(other) == middle(card) and baseline(other) > baseline(card)
    )
  }
}
