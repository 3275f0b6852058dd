import ./helpers { analyzed }

fn card_named(name: Str, as_repeat: Bool = false) -> Card {
  (factory, figured) = analyzed("""
    customer Shop
      demand 100 per day
    process Assemble the frames and legs
      work 90 s
      feeds Shop
      told by Shop: call-off
    process Electrogalvanizing/passivation
      work 1 s
      feeds Shop
    stock Tubes
      count 1000
      feeds Assemble the frames and legs: 1/3
      feeds Electrogalvanizing/passivation
    """)
  at = factory.stages.find_where(stage => stage.name.starts_with(name)) else panic("it's there")
  card_for(if as_repeat { :repeat(at) } else { :stage(at) }, factory, figured)
}

test "a process shows its work, its demand and who tells it" {
  card = card_named("Assemble")
  expect card.heading == ["Assemble the frames", "and legs"] and card.flag is none
  expect card.lines == [
    :figure("Work", "1 min 30 s"),
    :figure("Demand", "100 a day"),
    :told_by,
    :sender("Shop", :stage(0)),
    :means("call-off"),
  ]
}

test "a stock shows how its count becomes days" {
  card = card_named("Tubes")
  expect card.lines == [:remark("1,000 in stock"), :remark("÷ ≈133.33 a day"), :result("7.5 days")]
  expect card.tooltip == "Tubes: exactly 400/3 a day"
}

test "a repeat says where the stage is drawn in full" {
  expect card_named("Tubes", as_repeat: true).lines
    == [:remark("Shared: see it at"), :remark("Assemble the"), :remark("frames and legs")]
}

test "a card grows to hold a long word and its flag" {
  card = card_named("Electro")
  expect card.flag == :uninstructed
  expect card.width() > lettering.width("Electrogalvanizing/passivation", heading_font)
  expect card.height() == Card { ..card, flag: none }.height() + flag_height
}

test "a supplier shows its delivery time in days, as a pile does" {
  (time, shown) = each(
    ("10 days", "10 days"),
    ("1/5 week", "1 day"),
    ("1/3 day", "≈0.33 days"),
    ("0 weeks", "0 days"),
    ("300 weeks", "1,500 days"),
  )
  (factory, figured) = analyzed("""
    customer Shop
      demand 100 per day
    stock Coils
      count 500
      feeds Shop
    supplier Mill
      delivery {time}
      feeds Coils
    """)
  expect card_for(:stage(2), factory, figured).lines
    == [:remark("Supplies 100 a day"), :result("Delivers in {shown}")]
}
