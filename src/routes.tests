import ./helpers { analyzed }

// A and B are the slowest branch, and C is above A.
fn planned(told_a: Str, told_b: Str, told_c: Str) -> Routes {
  (factory, figured) = analyzed("""
    customer Z
      demand 1 per day
    planner P
    process A
      work 9 s
      feeds B
      {told_a}
    process B
      work 1 s
      feeds Z
      {told_b}
    process C
      work 1 s
      feeds B
      {told_c}
    """)
  plan(factory, grid.arrange(factory, figured.lead_time))
}

test "an order drops straight down, unless a stage is in the way" {
  direct = planned("", "told by P", "").all[0]
  expect direct.gutter is none and direct.to.channel == 1

  around = planned("told by P", "", "").all[0]
  expect around.gutter == 1 and around.from.channel == 1 and around.to.channel == 2
}

test "an order along a row stays in that row's channel" {
  expect planned("told by B", "", "").channels.counts == [0, 0, 1, 0]
}

test "one sender's orders share a track, and two senders' don't" {
  expect planned("", "told by P", "told by P").channels.counts[1] == 1
  expect planned("", "told by P", "told by Z").channels.counts[1] == 2
}

test "competing orders arrive at different ports" {
  expect planned("", "told by Z\ntold by P", "").all.map(order => (order.sender, order.to.port))
    == [(:planner(0), 0), (:stage(0), 1)]
}
