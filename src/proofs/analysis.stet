// Why the totals of working and waiting add up to the lead time.
part of analysis

proof fn totals_fill_branch(
  branch: [Size],
  stages: [Stage],
  demands: [Positive],
  days: [Fraction],
  calendar: Calendar,
) {
  require stages.size == demands.size == days.size, lead_time.is_branch(stages, branch)
  require every at, stage in stages { is_time_at(stage.role, demands[at], calendar, days[at]) }
  claim add_up_to(
    waiting_along(branch, stages, days),
    work_along(branch, stages),
    lead_time.days_along(branch, days),
    calendar.day_seconds.exact(),
  )

  (first, rest) = (branch[0], branch[1..])
  if branch.size > 1 { totals_fill_branch(rest, stages, demands, days, calendar) }

  (waiting, work) = (waiting_along(rest, stages, days), work_along(rest, stages))
  (total, here) = (lead_time.days_along(rest, days), days[first].exact())
  day = calendar.day_seconds.exact()
  prove lead_time.days_along(branch, days) == here.plus(total)
  match stages[first].role {
    :supplier(_) | :stock(_) => more_waiting(waiting, work, total, day, here)
    :process(process) => more_work(waiting, work, total, day, here, process.seconds.exact())
    :customer(_) => more_work(waiting, work, total, day, here, Ratio.zero())
  }
}

proof fn more_waiting(waiting: Ratio, work: Ratio, total: Ratio, day: Ratio, days: Ratio) {
  require add_up_to(waiting, work, total, day)
  claim add_up_to(waiting.plus(days), work, days.plus(total), day)
}

proof fn more_work(
  waiting: Ratio,
  work: Ratio,
  total: Ratio,
  day: Ratio,
  days: Ratio,
  seconds: Ratio,
) {
  require add_up_to(waiting, work, total, day), days.times(day).equals(seconds)
  claim add_up_to(waiting, work.plus(seconds), days.plus(total), day)
}

// It makes no difference what terms the three figures are in.
proof fn equals_add_up(
  waiting: Ratio,
  work: Ratio,
  total: Ratio,
  day: Ratio,
  same_waiting: Ratio,
  same_work: Ratio,
  same_total: Ratio,
) {
  require same_waiting.equals(waiting), same_work.equals(work), same_total.equals(total)
  require add_up_to(waiting, work, total, day)
  claim add_up_to(same_waiting, same_work, same_total, day)

  prove total.times(day).equals(same_total.times(day))

  fraction.sum_of_equals(waiting.times(day), work, same_waiting.times(day), same_work)
}
