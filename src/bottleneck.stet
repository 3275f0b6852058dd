// Finds the process that limits deliveries, given each stage's load.
import ./capacity
import ./factory { Stage }
import ./fraction { Fraction, Positive, Ratio, whole }

// `deliveries` is the most that the customer can get in a day, going by the loads. `left_out`
// counts the processes that take time but have no load, any of which may allow fewer.
pub data Bottleneck { stage: Size, deliveries: Fraction, left_out: Size }

// A stage with no load counts as having one of zero.
pub spec fn load_at(loads: [Fraction?], at: Int) -> Ratio {
  if 0 <= at < loads.size and loads[at] is some(load) { load.exact() } else { Ratio.zero() }
}

// No stage has a higher load than this one, and none with the same load is listed before it.
pub spec fn is_busiest(stages: [Stage], loads: [Fraction?], busiest: Size) -> Bool {
  busiest < stages.size and every at, stage in stages {
    load_at(loads, at).is_at_most(load_at(loads, busiest))
      and if load_at(loads, at).equals(load_at(loads, busiest)) {
        stages[busiest].line <= stage.line
      }
  }
}

pub spec fn is_left_out(stage: Stage) -> Bool {
  stage.role is :process(process)
    and process.stations is none
    and capacity.time_for_each(process).top > 0
}

pub spec fn is_bottleneck(
  stages: [Stage],
  loads: [Fraction?],
  ordered: Positive,
  found: Bottleneck?,
) -> Bool {
  limit = found else return every at in 0..stages.size { load_at(loads, at).top == 0 }
  load = load_at(loads, limit.stage)
  is_busiest(stages, loads, limit.stage)
    and load.top > 0
    and limit.deliveries.exact().times(load).equals(ordered.exact())
    and limit.left_out == stages.count(stage => is_left_out(stage))
}

// `ordered` is the customer's daily demand. Returns none if no load is above zero.
pub fn find(stages: [Stage], loads: [Fraction?], ordered: Positive) -> Bottleneck? {
  require loads.size == stages.size
  claim is_bottleneck(stages, loads, ordered, result)

  var busiest: Size? = none, highest = whole(0)
  for at, stage in stages {
    invariant if busiest is some(leader) {
      leader < at and highest.exact().top > 0 and load_at(loads, leader) == highest.exact()
    } else {
      highest.exact() == Ratio.zero()
    }

    invariant every done in 0..at { load_at(loads, done).is_at_most(highest.exact()) }
    invariant every done in 0..at {
      if busiest is some(leader) and load_at(loads, done).equals(highest.exact()) {
        stages[leader].line <= stages[done].line
      }
    }

    load = loads[at] else continue
    is_listed_first = busiest is some(rival) and stage.line < stages[rival].line
    if not load.is_at_most(highest) or (is_listed_first and highest.is_at_most(load)) {
      busiest = at
      highest = load
    }
  }

  Bottleneck {
    stage: try busiest,
    deliveries: ordered.over(highest),
    left_out: stages.count(stage => lacks_stations(stage)),
  }
}

fn lacks_stations(stage: Stage) -> Bool {
  claim result == is_left_out(stage)

  stage.role is :process(process) and process.stations is none and capacity.takes_time(process)
}
