// Proves that the bottleneck's figure is just what the factory can deliver. Every demand and every
// load is in proportion to the customer's demand, so the highest load is the first to pass 100%.
// For the same reason, no delivery time can change a demand or a load.
import ./analysis { Analysis, analyze }
import ./bottleneck { Bottleneck, load_at }
import ./capacity { is_load_of, is_overloaded, load_on, running_time, time_for_each }
import ./demand { is_demand_of, starts_for, taken_by }
import ./factory { Calendar, Factory, Feed, Role, Stage, Stages }
import ./fraction { Fraction, Positive, Ratio }

// Only the customer's demand or a supplier's delivery time may differ.
spec fn is_same_role(one: Role, other: Role) -> Bool {
  one == other
    or (one is :customer(_) and other is :customer(_))
    or (one is :supplier(_) and other is :supplier(_))
}

spec fn have_same_flow(one: [Stage], other: [Stage]) -> Bool {
  one.size == other.size and every at in 0..one.size {
    is_same_role(one[at].role, other[at].role) and one[at].feeds == other[at].feeds
  }
}

// `other` is the same factory, at any demand. The first demand in an analysis is the customer's.
pub proof fn deliveries_are_limited(factory: Factory, other: Factory) {
  require factory.calendar == other.calendar, have_same_flow(factory.stages, other.stages)
  claim if analyze(factory) returns before and analyze(other) returns after {
    if before.bottleneck is some(limit)
        and not after.demands[0].exact().is_at_most(limit.deliveries.exact()) {
      is_overloaded(after.loads[limit.stage])
    } else {
      every load in after.loads { not is_overloaded(load) }
    }
  }

  if analyze(factory) returns before and analyze(other) returns after {
    (usual, wanted) = (before.demands[0], after.demands[0])
    factor = wanted.exact().over(usual.exact())
    demands_scale(
      factory.stages, other.stages, before.demands, after.demands, factor, factory.stages.size,
    )
    loads_scale(factory.stages, other.stages, factory.calendar, before, after, factor)
    highest_passes_first(
      factory.stages,
      before.loads,
      after.loads,
      usual,
      wanted.exact(),
      before.bottleneck,
    )
  }
}

// `other` is the same factory at the same demand, with any delivery times or none.
pub proof fn delivery_times_change_no_load(factory: Factory, other: Factory) {
  require factory.calendar == other.calendar, have_same_flow(factory.stages, other.stages)
  require factory.stages[0].role == other.stages[0].role
  claim if analyze(factory) returns before and analyze(other) returns after {
    every at in 0..factory.stages.size {
      after.demands[at].exact().equals(before.demands[at].exact())
        and (after.loads[at] is none) == (before.loads[at] is none)
        and load_at(after.loads, at).equals(load_at(before.loads, at))
    }
  }

  if analyze(factory) returns before and analyze(other) returns after {
    demands_scale(
      factory.stages,
      other.stages,
      before.demands,
      after.demands,
      Ratio.one(),
      factory.stages.size,
    )
    loads_scale(factory.stages, other.stages, factory.calendar, before, after, Ratio.one())
  }
}

spec fn keeps_up(loads: [Fraction?], at: Int) -> Bool { load_at(loads, at).is_at_most(Ratio.one()) }

spec fn is_load_scaled(before: [Fraction?], after: [Fraction?], at: Int, factor: Ratio) -> Bool {
  load_at(after, at).equals(load_at(before, at).times(factor))
}

proof fn highest_passes_first(
  stages: [Stage],
  before: [Fraction?],
  after: [Fraction?],
  usual: Positive,
  wanted: Ratio,
  found: Bottleneck?,
) {
  require bottleneck.is_bottleneck(stages, before, usual, found)
  require every at in 0..stages.size {
    is_load_scaled(before, after, at, wanted.over(usual.exact()))
  }

  claim if found is some(limit) and not wanted.is_at_most(limit.deliveries.exact()) {
    not keeps_up(after, limit.stage)
  } else {
    every at in 0..stages.size { keeps_up(after, at) }
  }

  factor = wanted.over(usual.exact())
  if found is some(limit) {
    highest = load_at(before, limit.stage)
    highest_is_full(highest, limit.deliveries.exact(), usual.exact(), wanted)
    if wanted.is_at_most(limit.deliveries.exact()) {
      prove every at in 0..stages.size { keeps_up(after, at) } by {
        lower_keeps_up(load_at(before, at), highest, load_at(after, at), factor)
      }
    } else {
      // With any more demand, the highest load is itself over 100%.
      prove not highest.times(factor).is_at_most(Ratio.one())
    }
  }
}

proof fn highest_is_full(load: Ratio, deliveries: Ratio, usual: Ratio, wanted: Ratio) {
  require load.top > 0, usual.top > 0, deliveries.times(load).equals(usual)
  claim load.times(wanted.over(usual)).is_at_most(Ratio.one()) == wanted.is_at_most(deliveries)

  most = usual.over(load)
  prove deliveries.equals(most)
}

proof fn lower_keeps_up(load: Ratio, highest: Ratio, scaled: Ratio, factor: Ratio) {
  require load.is_at_most(highest), highest.times(factor).is_at_most(Ratio.one())
  require scaled.equals(load.times(factor))
  claim scaled.is_at_most(Ratio.one())

  prove load.times(factor).is_at_most(highest.times(factor))
}

spec fn are_scaled(before: [Positive], after: [Positive], factor: Ratio) -> Bool {
  before.size == after.size
    and every at in 0..before.size { after[at].exact().equals(before[at].exact().times(factor)) }
}

proof fn demands_scale(
  one: Stages,
  other: Stages,
  before: [Positive],
  after: [Positive],
  factor: Ratio,
  count: Int,
) {
  require have_same_flow(one, other), 1 <= count <= one.size
  require one.size == before.size == after.size
  require every at in 0..one.size {
    is_demand_of(one, before, at) and is_demand_of(other, after, at)
  }

  require after[0].exact().equals(before[0].exact().times(factor))
  claim are_scaled(before[..count], after[..count], factor)

  if count > 1 {
    at = count - 1
    demands_scale(one, other, before, after, factor, at)
    feeds = one[at].feeds
    taken_scales(feeds, one, other, before[..at], after[..at], factor)
    fraction.equals_scale(
      taken_by(feeds, one, before[..at]),
      taken_by(feeds, other, after[..at]),
      before[at].exact(),
      after[at].exact(),
      factor,
    )
  }
}

proof fn taken_scales(
  feeds: [Feed],
  one: Stages,
  other: Stages,
  before: [Positive],
  after: [Positive],
  factor: Ratio,
) {
  require have_same_flow(one, other), are_scaled(before, after, factor)
  claim taken_by(feeds, other, after).equals(taken_by(feeds, one, before).times(factor))

  if feeds.last() is some(feed) {
    rest = feeds[..feeds.size - 1]
    taken_scales(rest, one, other, before, after, factor)
    if feed.user < min(one.size, before.size) {
      (role, quantity) = (one[feed.user].role, feed.quantity.exact())
      (usual, wanted) = (before[feed.user].exact(), after[feed.user].exact())
      starts_scale(role, usual, wanted, factor)
      fraction.sum_scales(
        taken_by(rest, one, before),
        taken_by(rest, other, after),
        starts_for(role, usual).times(quantity),
        starts_for(role, wanted).times(quantity),
        factor,
      )
    }
  }
}

proof fn starts_scale(role: Role, before: Ratio, after: Ratio, factor: Ratio) {
  require after.equals(before.times(factor))
  claim starts_for(role, after).equals(starts_for(role, before).times(factor))
}

proof fn loads_scale(
  one: Stages,
  other: Stages,
  calendar: Calendar,
  before: Analysis,
  after: Analysis,
  factor: Ratio,
) {
  require have_same_flow(one, other), are_scaled(before.demands, after.demands, factor)
  require one.size == before.demands.size == before.loads.size == after.loads.size
  require every at, stage in one {
    is_load_of(stage.role, before.demands[at], calendar, before.loads[at])
  }

  require every at, stage in other {
    is_load_of(stage.role, after.demands[at], calendar, after.loads[at])
  }

  claim every at in 0..one.size { is_load_scaled(before.loads, after.loads, at, factor) } by {
    load_scales(
      one[at].role,
      other[at].role,
      calendar,
      before.demands[at],
      after.demands[at],
      before.loads[at],
      after.loads[at],
      factor,
    )
  }
}

proof fn load_scales(
  role: Role,
  other_role: Role,
  calendar: Calendar,
  usual: Positive,
  wanted: Positive,
  before: Fraction?,
  after: Fraction?,
  factor: Ratio,
) {
  require is_same_role(role, other_role)
  require is_load_of(role, usual, calendar, before), is_load_of(other_role, wanted, calendar, after)
  require wanted.exact().equals(usual.exact().times(factor))
  claim (before is none) == (after is none)
  claim if before is some(was) and after is some(now) {
    now.exact().equals(was.exact().times(factor))
  }

  if role is :process(process)
      and process.stations is some(stations)
      and before is some(was)
      and after is some(now) {
    (starts, other_starts) = (starts_for(role, usual.exact()), starts_for(role, wanted.exact()))
    time = time_for_each(process)
    starts_scale(role, usual.exact(), wanted.exact(), factor)
    fraction.product_scales(starts, other_starts, time, factor)
    fraction.product_scales(
      starts.times(time),
      other_starts.times(time),
      Ratio.one().over(stations.exact().times(running_time(process, calendar))),
      factor,
    )
    fraction.equals_scale(
      load_on(stations, process, usual.exact(), calendar),
      load_on(stations, process, wanted.exact(), calendar),
      was.exact(),
      now.exact(),
      factor,
    )
  }
}
