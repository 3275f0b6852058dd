// Why a supplier's delivery time changes no demand or load. They're all in proportion to the
// customer's demand, and that stays the same.
import ../analysis { analyze }
import ../bottleneck { load_at }
import ../factory { Factory }
import ../fraction { Ratio }
import ./scaling { have_same_flow }

// `other` is the same factory at the same demand, with any delivery times or none.
pub proof fn delivery_times_change_no_load(factory: Factory, other: Factory) {
  require factory.calendar == other.calendar, have_same_flow(factory.stages, other.stages)
  require factory.stages[0].role == other.stages[0].role
  claim if analyze(factory) returns before and analyze(other) returns after {
    every at in 0..factory.stages.size {
      after.demands[at].exact().equals(before.demands[at].exact())
        and (after.loads[at] is none) == (before.loads[at] is none)
        and load_at(after.loads, at).equals(load_at(before.loads, at))
    }
  }

  if analyze(factory) returns before and analyze(other) returns after {
    scaling.demands_scale(
      factory.stages,
      other.stages,
      before.demands,
      after.demands,
      Ratio.one(),
      factory.stages.size,
    )
    scaling.loads_scale(factory.stages, other.stages, factory.calendar, before, after, Ratio.one())
  }
}
