// Why the bottleneck's figure is just what the factory can deliver. Every load is in proportion to
// the customer's demand, so the highest load is the first to pass 100%.
import ../analysis { analyze }
import ../bottleneck { Bottleneck, load_at }
import ../capacity { is_overloaded }
import ../factory { Factory, Stage }
import ../fraction { Fraction, Positive, Ratio }
import ./scaling { have_same_flow, is_load_scaled }

// `other` is the same factory, at any demand. The first demand in an analysis is the customer's.
pub proof fn deliveries_are_limited(factory: Factory, other: Factory) {
  require factory.calendar == other.calendar, have_same_flow(factory.stages, other.stages)
  claim if analyze(factory) returns before and analyze(other) returns after {
    if before.bottleneck is some(limit)
        and not after.demands[0].exact().is_at_most(limit.deliveries.exact()) {
      is_overloaded(after.loads[limit.stage])
    } else {
      every load in after.loads { not is_overloaded(load) }
    }
  }

  if analyze(factory) returns before and analyze(other) returns after {
    (usual, wanted) = (before.demands[0], after.demands[0])
    factor = wanted.exact().over(usual.exact())
    scaling.demands_scale(
      factory.stages, other.stages, before.demands, after.demands, factor, factory.stages.size,
    )
    scaling.loads_scale(factory.stages, other.stages, factory.calendar, before, after, factor)
    highest_passes_first(
      factory.stages,
      before.loads,
      after.loads,
      usual,
      wanted.exact(),
      before.bottleneck,
    )
  }
}

spec fn keeps_up(loads: [Fraction?], at: Int) -> Bool { load_at(loads, at).is_at_most(Ratio.one()) }

proof fn highest_passes_first(
  stages: [Stage],
  before: [Fraction?],
  after: [Fraction?],
  usual: Positive,
  wanted: Ratio,
  found: Bottleneck?,
) {
  require bottleneck.is_bottleneck(stages, before, usual, found)
  require every at in 0..stages.size {
    is_load_scaled(before, after, at, wanted.over(usual.exact()))
  }

  claim if found is some(limit) and not wanted.is_at_most(limit.deliveries.exact()) {
    not keeps_up(after, limit.stage)
  } else {
    every at in 0..stages.size { keeps_up(after, at) }
  }

  factor = wanted.over(usual.exact())
  if found is some(limit) {
    highest = load_at(before, limit.stage)
    highest_is_full(highest, limit.deliveries.exact(), usual.exact(), wanted)
    if wanted.is_at_most(limit.deliveries.exact()) {
      prove every at in 0..stages.size { keeps_up(after, at) } by {
        lower_keeps_up(load_at(before, at), highest, load_at(after, at), factor)
      }
    } else {
      // With any more demand, the highest load is itself over 100%.
      prove not highest.times(factor).is_at_most(Ratio.one())
    }
  }
}

proof fn highest_is_full(load: Ratio, deliveries: Ratio, usual: Ratio, wanted: Ratio) {
  require load.top > 0, usual.top > 0, deliveries.times(load).equals(usual)
  claim load.times(wanted.over(usual)).is_at_most(Ratio.one()) == wanted.is_at_most(deliveries)

  most = usual.over(load)
  prove deliveries.equals(most)
}

proof fn lower_keeps_up(load: Ratio, highest: Ratio, scaled: Ratio, factor: Ratio) {
  require load.is_at_most(highest), highest.times(factor).is_at_most(Ratio.one())
  require scaled.equals(load.times(factor))
  claim scaled.is_at_most(Ratio.one())

  prove load.times(factor).is_at_most(highest.times(factor))
}
