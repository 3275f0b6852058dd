// Works out every figure that a map shows.
import ./demand
import ./factory { Calendar, Factory, Role }
import ./fraction { Fraction, Positive, whole }
import ./lead_time { LeadTime }

// `demands` and `days` have an item for each of the factory's stages. The two totals are along the
// slowest branch.
pub data Analysis {
  demands: List<Positive>,
  days: List<Fraction>,
  lead_time: LeadTime,
  work_seconds: Fraction,
  waiting_days: Fraction,
}

pub fn analyze(factory: Factory) -> Analysis {
  claim result.demands.size == result.days.size == factory.stages.size
  claim every at, stage in factory.stages {
    demand.is_demand_of(factory.stages, result.demands, at)
      and is_time_at(stage.role, result.demands[at], factory.calendar, result.days[at])
  }

  claim lead_time.is_slowest(factory.stages, result.days, result.lead_time)

  stages = factory.stages
  demands = demand.daily(stages)
  var days = List<Fraction>()
  for at, stage in stages {
    invariant days.size == at
    invariant every done in 0..at {
      is_time_at(stages[done].role, demands[done], factory.calendar, days[done])
    }

    days.push(days_at(stage.role, demands[at], factory.calendar))
  }

  slowest = lead_time.find(stages, days)
  var work_seconds = whole(0), waiting_days = whole(0)
  for at in slowest.branch {
    match stages[at].role {
      :process(seconds) => work_seconds = work_seconds.plus(seconds)
      :stock(_) => waiting_days = waiting_days.plus(days[at])
      :supplier | :customer(_) => {}
    }
  }

  Analysis { demands, days, lead_time: slowest, work_seconds, waiting_days }
}

// A pile waits just long enough for the demand to use it up, and work fills its share of a day.
pub spec fn is_time_at(role: Role, demand: Positive, calendar: Calendar, days: Fraction) -> Bool {
  match role {
    :stock(count) => days.exact().times(demand.exact()).equals(count.exact())
    :process(seconds) => days.exact().times(calendar.day_seconds.exact()).equals(seconds.exact())
    :supplier | :customer(_) => days.exact().top == 0
  }
}

fn days_at(role: Role, demand: Positive, calendar: Calendar) -> Fraction {
  claim is_time_at(role, demand, calendar, result)

  match role {
    :stock(count) => count.over(demand)
    :process(seconds) => seconds.over(calendar.day_seconds)
    :supplier | :customer(_) => whole(0)
  }
}
