// Why choosing the slowest next stage at each stage finds the slowest of all branches.
part of lead_time

spec fn is_no_slower(onward: [Onward], stage: Int, other: Int) -> Bool {
  0 <= stage < onward.size
    and 0 <= other < onward.size
    and onward[stage].days.exact().is_at_most(onward[other].days.exact())
}

spec fn is_slowest_way(stages: [Stage], days: [Fraction], onward: [Onward], at: Int) -> Bool {
  if not (0 <= at < stages.size and at < days.size and at < onward.size) { return false }
  next = onward[at].next else return at == 0 and onward[at].days == days[at]
  next < at
    and feeds_into(stages[at], next)
    and onward[at].days.exact().equals(days[at].exact().plus(onward[next].days.exact()))
    and every feed in stages[at].feeds { is_no_slower(onward, feed.user, next) }
}

spec fn are_slowest_ways(stages: [Stage], days: [Fraction], onward: [Onward]) -> Bool {
  onward.size == stages.size
    and every at in 0..stages.size { is_slowest_way(stages, days, onward, at) }
}

spec fn leads_to(onward: [Onward], stage: Int, next: Size?) -> Bool {
  0 <= stage < onward.size and onward[stage].next == next
}

spec fn follows(onward: [Onward], branch: [Size]) -> Bool {
  branch.size > 0
    and leads_to(onward, branch[branch.size - 1], none)
    and every at in 1..branch.size { leads_to(onward, branch[at - 1], branch[at]) }
}

proof fn overtakes(onward: [Onward], leader: Int, stage: Int) {
  require is_no_slower(onward, leader, stage)
  claim every other in 0..onward.size {
    if is_no_slower(onward, other, leader) { is_no_slower(onward, other, stage) }
  }
}

proof fn branch_takes_its_days(stages: Stages, days: [Fraction], onward: [Onward], branch: [Size]) {
  require are_slowest_ways(stages, days, onward), follows(onward, branch)
  claim is_branch(stages, branch)
  claim onward[branch[0]].days.exact().equals(days_along(branch, days))

  if branch.size > 1 {
    branch_takes_its_days(stages, days, onward, branch[1..])
    here = days[branch[0]].exact()
    fraction.sum_of_equals(
      here,
      onward[branch[1]].days.exact(),
      here,
      days_along(branch[1..], days),
    )
  }
}

proof fn within_slowest_way(stages: Stages, days: [Fraction], onward: [Onward], branch: [Size]) {
  require are_slowest_ways(stages, days, onward), is_branch(stages, branch)
  claim days_along(branch, days).is_at_most(onward[branch[0]].days.exact())

  prove is_slowest_way(stages, days, onward, branch[0])

  if branch.size > 1 and onward[branch[0]].next is some(next) {
    within_slowest_way(stages, days, onward, branch[1..])
    here = days[branch[0]].exact()
    rest = days_along(branch[1..], days)
    slowest = onward[next].days.exact()
    fraction.order_is_transitive(rest, onward[branch[1]].days.exact(), slowest)
    fraction.sum_keeps_order(here, rest, here, slowest)
    fraction.order_is_transitive(
      here.plus(rest),
      here.plus(slowest),
      onward[branch[0]].days.exact(),
    )
  }
}

proof fn none_is_slower(stages: Stages, days: [Fraction], onward: [Onward], most: Ratio) {
  require are_slowest_ways(stages, days, onward)
  require every at in 0..onward.size { onward[at].days.exact().is_at_most(most) }
  claim every branch: [Size] {
    if is_branch(stages, branch) { days_along(branch, days).is_at_most(most) }
  } by {
    if is_branch(stages, branch) { within_slowest_way(stages, days, onward, branch) }
  }
}

proof fn no_stage_is_slower(stages: Stages, days: [Fraction], onward: [Onward], most: Ratio) {
  require days.size == stages.size, are_slowest_ways(stages, days, onward)
  require every at in 0..onward.size { onward[at].days.exact().is_at_most(most) }
  claim every at in 0..days.size { days[at].exact().is_at_most(most) } by {
    if onward[at].next is some(next) {
      here = days[at].exact()
      rest = onward[next].days.exact()
      prove here.is_at_most(here.plus(rest))
      fraction.order_is_transitive(here, here.plus(rest), onward[at].days.exact())
    }
  }
}

// A stage that fed the start would come later, and take at least as long.
proof fn nothing_feeds(stages: Stages, days: [Fraction], onward: [Onward], start: Size) {
  require are_slowest_ways(stages, days, onward), start < onward.size
  require every at in start + 1..onward.size { not is_no_slower(onward, start, at) }
  claim every at in 0..stages.size { not feeds_into(stages[at], start) } by {
    if feeds_into(stages[at], start) and onward[at].next is some(next) {
      here = days[at].exact()
      rest = onward[next].days.exact()
      prove rest.is_at_most(here.plus(rest))
      fraction.order_is_transitive(rest, here.plus(rest), onward[at].days.exact())

      // This contradicts the second `require`.
      prove is_no_slower(onward, start, at)
    }
  }
}
