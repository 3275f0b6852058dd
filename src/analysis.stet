// Works out every figure that a map, a table or a warning shows. `analyze` finds those that the
// rest depend on. The rest are methods, so that a run only pays for the ones that it shows.
import ./bottleneck { Bottleneck }
import ./capacity
import ./demand
import ./factory { Calendar, Factory, Process, Role, Stage }
import ./fraction { Fraction, Positive, Ratio, whole }
import ./lead_time { LeadTime }

part proofs/analysis

// `demands`, `days` and `loads` have an item for each of the factory's stages. The two totals are
// along the slowest branch.
pub data Analysis {
  demands: List<Positive>,
  days: List<Fraction>,
  lead_time: LeadTime,
  work_seconds: Fraction,
  waiting_days: Fraction,
  loads: List<Fraction?>,
  bottleneck: Bottleneck?,
}

pub fn analyze(factory: Factory) -> Analysis {
  claim result.demands.size == result.days.size == factory.stages.size
  claim every at, stage in factory.stages {
    demand.is_demand_of(factory.stages, result.demands, at)
      and is_time_at(stage.role, result.demands[at], factory.calendar, result.days[at])
  }

  claim lead_time.is_slowest(factory.stages, result.days, result.lead_time)

  // The customer is never promised a part sooner than any supplier delivers, on any branch.
  claim every stage in factory.stages {
    if stage.role is :supplier(some(delivery)) {
      delivery.exact().is_at_most(result.lead_time.days.exact())
    }
  }

  spec branch = result.lead_time.branch
  claim result.work_seconds.exact().equals(work_along(branch, factory.stages))
  claim result.waiting_days.exact().equals(waiting_along(branch, factory.stages, result.days))

  // None of the lead time is left out of the two totals, and none is in both.
  claim add_up_to(
    result.waiting_days.exact(),
    result.work_seconds.exact(),
    result.lead_time.days.exact(),
    factory.calendar.day_seconds.exact(),
  )

  claim result.loads.size == factory.stages.size
  claim every at, stage in factory.stages {
    capacity.is_load_of(stage.role, result.demands[at], factory.calendar, result.loads[at])
  }

  claim bottleneck.is_bottleneck(factory.stages, result.loads, result.demands[0], result.bottleneck)

  stages = factory.stages
  demands = demand.daily(stages)
  var days = List<Fraction>()
  for at, stage in stages {
    invariant days.size == at

    days.push(days_at(stage.role, demands[at], factory.calendar))
  }

  slowest = lead_time.find(stages, days)
  (work_seconds, waiting_days) = totals(slowest.branch, stages, days)
  proof totals_fill_branch(slowest.branch, stages, demands, days, factory.calendar)
  proof equals_add_up(
    waiting_along(slowest.branch, stages, days),
    work_along(slowest.branch, stages),
    lead_time.days_along(slowest.branch, days),
    factory.calendar.day_seconds.exact(),
    waiting_days.exact(),
    work_seconds.exact(),
    slowest.days.exact(),
  )

  loads = List.filled_by(
    stages.size,
    at => capacity.load_of(stages[at].role, demands[at], factory.calendar),
  )
  Analysis {
    demands,
    days,
    lead_time: slowest,
    work_seconds,
    waiting_days,
    loads,
    bottleneck: bottleneck.find(stages, loads, ordered: demands[0]),
  }
}

// The seconds of work in a branch's processes.
pub spec fn work_along(branch: [Size], stages: [Stage]) -> Ratio {
  first = branch.first() else return Ratio.zero()
  rest = work_along(branch[1..], stages)
  if stages.get(first)?.role is some(:process(process)) {
    rest.plus(process.seconds.exact())
  } else {
    rest
  }
}

// The days of waiting for a branch's supplier, and in its piles.
pub spec fn waiting_along(branch: [Size], stages: [Stage], days: [Fraction]) -> Ratio {
  first = branch.first() else return Ratio.zero()
  rest = waiting_along(branch[1..], stages, days)
  here = days.get(first) else return rest
  if stages.get(first)?.role is some(:supplier(_) | :stock(_)) {
    rest.plus(here.exact())
  } else {
    rest
  }
}

// Compares them in seconds.
pub spec fn add_up_to(waiting_days: Ratio, work_seconds: Ratio, days: Ratio, day: Ratio) -> Bool {
  waiting_days.times(day).plus(work_seconds).equals(days.times(day))
}

// Returns a branch's seconds of work, and its days of waiting.
fn totals(branch: [Size], stages: [Stage], days: [Fraction]) -> (Fraction, Fraction) {
  claim result.0.exact().equals(work_along(branch, stages))
  claim result.1.exact().equals(waiting_along(branch, stages, days))

  var work = whole(0), waiting = whole(0)
  for index, at in reverse branch {
    // The loop runs backward, since the claims add a stage to the total of those after it.
    invariant work.exact().equals(work_along(branch[index..], stages))
      and waiting.exact().equals(waiting_along(branch[index..], stages, days))

    spec rest = branch[index + 1..]
    match stages[at].role {
      :process(process) => {
        seconds = process.seconds
        proof fraction.sum_of_equals(
          work.exact(),
          seconds.exact(),
          work_along(rest, stages),
          seconds.exact(),
        )
        work = work.plus(seconds)
      }
      :supplier(_) | :stock(_) => {
        here = days[at]
        proof fraction.sum_of_equals(
          waiting.exact(),
          here.exact(),
          waiting_along(rest, stages, days),
          here.exact(),
        )
        waiting = waiting.plus(here)
      }
      :customer(_) => {}
    }
  }

  (work, waiting)
}

// A pile waits just long enough for the demand to use it up, and work fills its share of a day. A
// supplier takes its delivery time, whatever the demand.
pub spec fn is_time_at(role: Role, demand: Positive, calendar: Calendar, days: Fraction) -> Bool {
  match role {
    :stock(count) => days.exact().times(demand.exact()).equals(count.exact())
    :process(process) =>
      days.exact().times(calendar.day_seconds.exact()).equals(process.seconds.exact())
    :supplier(some(delivery)) => days == delivery
    :supplier(none) | :customer(_) => days.exact().top == 0
  }
}

fn days_at(role: Role, demand: Positive, calendar: Calendar) -> Fraction {
  claim is_time_at(role, demand, calendar, result)

  match role {
    :stock(count) => count.over(demand)
    :process(process) => process.seconds.over(calendar.day_seconds)
    :supplier(some(delivery)) => delivery
    :supplier(none) | :customer(_) => whole(0)
  }
}

// Returns the part of the lead time that's work, or none if there's no lead time.
pub fn Analysis.work_share(self, calendar: Calendar) -> Fraction? {
  if @lead_time.days.is_zero() { return none }
  @work_seconds.over(calendar.day_seconds).over(@lead_time.days)
}

// Whether a stage is a supplier or a pile, and a part waits there longer than `limit`.
spec fn waits_longer(factory: Factory, figured: Analysis, at: Size, limit: Ratio) -> Bool {
  at < min(factory.stages.size, figured.days.size)
    and factory.stages[at].role is :supplier(_) | :stock(_)
    and not figured.days[at].exact().is_at_most(limit)
}

// Returns the supplier or pile with the longest wait on the slowest branch, or none if nothing
// there waits. A tie goes to the one that a part reaches first.
pub fn Analysis.longest_wait(self, factory: Factory) -> Size? {
  spec branch = @lead_time.branch
  claim if result is some(longest) {
    branch.has(longest)
      and waits_longer(factory, self, longest, Ratio.zero())
      and every at in branch { not waits_longer(factory, self, at, @days[longest].exact()) }
  } else {
    every at in branch { not waits_longer(factory, self, at, Ratio.zero()) }
  }

  // A supplier can only be first on its branch, so it wins any tie.
  claim if branch.first() is some(first) and waits_longer(factory, self, first, Ratio.zero()) {
    result == first or any at in branch { waits_longer(factory, self, at, @days[first].exact()) }
  }

  var longest: Size? = none, most = whole(0)
  for index, at in @lead_time.branch {
    invariant every done in 0..index { not waits_longer(factory, self, branch[done], most.exact()) }

    invariant if longest is some(leader) {
      branch.has(leader)
        and waits_longer(factory, self, leader, Ratio.zero())
        and most == @days[leader]
    } else {
      most.exact() == Ratio.zero()
    }

    invariant if index > 0 and waits_longer(factory, self, branch[0], Ratio.zero()) {
      longest == branch[0] or not most.exact().is_at_most(@days[branch[0]].exact())
    }

    is_wait = factory.stages[at].role is :supplier(_) | :stock(_)
    if is_wait and not @days[at].is_at_most(most) {
      longest = at
      most = @days[at]
    }
  }

  longest
}

// A process, with the demand on it. It has a load just when it gives its stations.
pub data Workload {
  process: read Process,
  calendar: read Calendar,
  demand: read Positive,
  load: read Fraction?,
}

// Returns none if the stage isn't a process.
pub fn Analysis.workload(self, factory: Factory, at: Size) -> Workload? {
  :process(process) = factory.stages[at].role else return none
  Workload { process, calendar: factory.calendar, demand: @demands[at], load: @loads[at] }
}

pub fn Workload.starts(self) -> Fraction { demand.starts(:process(@process), @demand) }

pub fn Workload.takt_seconds(self) -> Fraction { capacity.takt_seconds(@demand, @calendar) }

pub fn Workload.stations_needed(self) -> Fraction {
  capacity.stations_needed(@process, @demand, @calendar)
}

pub fn Workload.is_overloaded(self) -> Bool { capacity.is_overloaded(@load) }
