// Why every demand and every load is in proportion to the customer's demand, whatever the
// suppliers' delivery times.
import ../analysis { Analysis }
import ../bottleneck { load_at }
import ../capacity { is_load_of, load_on, running_time, time_for_each }
import ../demand { is_demand_of, starts_for, taken_by }
import ../factory { Calendar, Feed, Role, Stage, Stages }
import ../fraction { Fraction, Positive, Ratio }

// Only the customer's demand or a supplier's delivery time may differ.
spec fn is_same_role(one: Role, other: Role) -> Bool {
  one == other
    or (one is :customer(_) and other is :customer(_))
    or (one is :supplier(_) and other is :supplier(_))
}

pub spec fn have_same_flow(one: [Stage], other: [Stage]) -> Bool {
  one.size == other.size and every at in 0..one.size {
    is_same_role(one[at].role, other[at].role) and one[at].feeds == other[at].feeds
  }
}

pub spec fn is_load_scaled(
  before: [Fraction?],
  after: [Fraction?],
  at: Int,
  factor: Ratio,
) -> Bool {
  load_at(after, at).equals(load_at(before, at).times(factor))
}

spec fn are_scaled(before: [Positive], after: [Positive], factor: Ratio) -> Bool {
  before.size == after.size
    and every at in 0..before.size { after[at].exact().equals(before[at].exact().times(factor)) }
}

pub proof fn demands_scale(
  one: Stages,
  other: Stages,
  before: [Positive],
  after: [Positive],
  factor: Ratio,
  count: Int,
) {
  require have_same_flow(one, other), 1 <= count <= one.size
  require one.size == before.size == after.size
  require every at in 0..one.size {
    is_demand_of(one, before, at) and is_demand_of(other, after, at)
  }

  require after[0].exact().equals(before[0].exact().times(factor))
  claim are_scaled(before[..count], after[..count], factor)

  if count > 1 {
    at = count - 1
    demands_scale(one, other, before, after, factor, at)
    feeds = one[at].feeds
    taken_scales(feeds, one, other, before[..at], after[..at], factor)
    fraction.equals_scale(
      taken_by(feeds, one, before[..at]),
      taken_by(feeds, other, after[..at]),
      before[at].exact(),
      after[at].exact(),
      factor,
    )
  }
}

proof fn taken_scales(
  feeds: [Feed],
  one: Stages,
  other: Stages,
  before: [Positive],
  after: [Positive],
  factor: Ratio,
) {
  require have_same_flow(one, other), are_scaled(before, after, factor)
  claim taken_by(feeds, other, after).equals(taken_by(feeds, one, before).times(factor))

  if feeds.last() is some(feed) {
    rest = feeds[..feeds.size - 1]
    taken_scales(rest, one, other, before, after, factor)
    if feed.user < min(one.size, before.size) {
      (role, quantity) = (one[feed.user].role, feed.quantity.exact())
      (usual, wanted) = (before[feed.user].exact(), after[feed.user].exact())
      starts_scale(role, usual, wanted, factor)
      fraction.sum_scales(
        taken_by(rest, one, before),
        taken_by(rest, other, after),
        starts_for(role, usual).times(quantity),
        starts_for(role, wanted).times(quantity),
        factor,
      )
    }
  }
}

proof fn starts_scale(role: Role, before: Ratio, after: Ratio, factor: Ratio) {
  require after.equals(before.times(factor))
  claim starts_for(role, after).equals(starts_for(role, before).times(factor))
}

pub proof fn loads_scale(
  one: Stages,
  other: Stages,
  calendar: Calendar,
  before: Analysis,
  after: Analysis,
  factor: Ratio,
) {
  require have_same_flow(one, other), are_scaled(before.demands, after.demands, factor)
  require one.size == before.demands.size == before.loads.size == after.loads.size
  require every at, stage in one {
    is_load_of(stage.role, before.demands[at], calendar, before.loads[at])
  }

  require every at, stage in other {
    is_load_of(stage.role, after.demands[at], calendar, after.loads[at])
  }

  claim every at in 0..one.size { is_load_scaled(before.loads, after.loads, at, factor) } by {
    load_scales(
      one[at].role,
      other[at].role,
      calendar,
      before.demands[at],
      after.demands[at],
      before.loads[at],
      after.loads[at],
      factor,
    )
  }
}

proof fn load_scales(
  role: Role,
  other_role: Role,
  calendar: Calendar,
  usual: Positive,
  wanted: Positive,
  before: Fraction?,
  after: Fraction?,
  factor: Ratio,
) {
  require is_same_role(role, other_role)
  require is_load_of(role, usual, calendar, before), is_load_of(other_role, wanted, calendar, after)
  require wanted.exact().equals(usual.exact().times(factor))
  claim (before is none) == (after is none)
  claim if before is some(was) and after is some(now) {
    now.exact().equals(was.exact().times(factor))
  }

  if role is :process(process)
      and process.stations is some(stations)
      and before is some(was)
      and after is some(now) {
    (starts, other_starts) = (starts_for(role, usual.exact()), starts_for(role, wanted.exact()))
    time = time_for_each(process)
    starts_scale(role, usual.exact(), wanted.exact(), factor)
    fraction.product_scales(starts, other_starts, time, factor)
    fraction.product_scales(
      starts.times(time),
      other_starts.times(time),
      Ratio.one().over(stations.exact().times(running_time(process, calendar))),
      factor,
    )
    fraction.equals_scale(
      load_on(stations, process, usual.exact(), calendar),
      load_on(stations, process, wanted.exact(), calendar),
      was.exact(),
      now.exact(),
      factor,
    )
  }
}
