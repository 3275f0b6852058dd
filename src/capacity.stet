// Works out whether each process can keep up with its demand.
import ./demand
import ./factory { Calendar, Process, Role, Stations }
import ./fraction { Fraction, Positive, Ratio, whole }

part proofs/capacity

// The working time that there is for each good part.
pub fn takt_seconds(good_parts: Positive, calendar: Calendar) -> Fraction {
  claim result.exact().times(good_parts.exact()).equals(calendar.day_seconds.exact())

  calendar.day_seconds.over(good_parts)
}

// A started part takes its work, and its share of a changeover.
pub spec fn time_for_each(process: Process) -> Ratio {
  changeover = process.changeover else return process.seconds.exact()
  process.seconds.exact().plus(changeover.seconds.exact().over(changeover.parts.exact()))
}

// How long one station runs in a day.
pub spec fn running_time(process: Process, calendar: Calendar) -> Ratio {
  uptime = process.uptime else return calendar.day_seconds.exact()
  calendar.day_seconds.exact().times(uptime.exact())
}

// The time that a day's starts take, over the time that this many stations run.
pub spec fn load_on(
  stations: Positive,
  process: Process,
  good_parts: Ratio,
  calendar: Calendar,
) -> Ratio {
  demand.starts_for(:process(process), good_parts)
    .times(time_for_each(process))
    .over(stations.exact().times(running_time(process, calendar)))
}

// Only a process that gives its stations has a load.
pub spec fn is_load_of(
  role: Role,
  good_parts: Positive,
  calendar: Calendar,
  load: Fraction?,
) -> Bool {
  :process(process) = role else return load is none
  stations = process.stations else return load is none
  load is some(share)
    and share.exact().equals(load_on(stations, process, good_parts.exact(), calendar))
}

// Returns a stage's load, where 1 is 100%.
pub fn load_of(role: Role, good_parts: Positive, calendar: Calendar) -> Fraction? {
  claim is_load_of(role, good_parts, calendar, result)

  :process(process) = role else return none
  stations = try process.stations
  busy = busy_stations(process, good_parts, calendar)
  proof load_is_shared(stations, process, good_parts.exact(), calendar, busy.exact())
  busy.over(stations)
}

pub fn is_overloaded(load: Fraction?) -> Bool {
  claim result == (load is some(share) and not share.exact().is_at_most(Ratio.one()))

  load is some(share) and not share.is_at_most(whole(1))
}

// A process that takes time needs at least one station, whatever its demand.
pub fn takes_time(process: Process) -> Bool {
  claim result == (time_for_each(process).top > 0)

  not seconds_for_each(process).is_zero()
}

// Returns the fewest whole stations that can keep up, or 0 if the process takes no time.
pub fn stations_needed(process: Process, good_parts: Positive, calendar: Calendar) -> Fraction {
  claim result.exact().bottom == 1 and result.is_zero() == (time_for_each(process).top == 0)
  claim every stations: Stations {
    load_on(stations, process, good_parts.exact(), calendar).is_at_most(Ratio.one())
      == result.exact().is_at_most(stations.exact())
  }

  busy = busy_stations(process, good_parts, calendar)
  needed = busy.rounded_up()
  proof idle_takes_no_time(process, good_parts.exact(), calendar, busy.exact())
  prove needed.is_zero() == busy.is_zero()
  prove every stations: Stations {
    load_on(stations, process, good_parts.exact(), calendar).is_at_most(Ratio.one())
      == needed.exact().is_at_most(stations.exact())
  } by {
    load_is_shared(stations, process, good_parts.exact(), calendar, busy.exact())
    rounding_up_is_enough(
      busy.exact(),
      needed.exact().top,
      stations.exact().top,
      load_on(stations, process, good_parts.exact(), calendar),
    )
  }

  needed
}

// How many stations the demand would keep fully loaded, which needn't be a whole number.
fn busy_stations(process: Process, good_parts: Positive, calendar: Calendar) -> Fraction {
  claim result.exact().equals(load_on_one(process, good_parts.exact(), calendar))

  spec exact_starts = demand.starts_for(:process(process), good_parts.exact())
  spec exact_work = exact_starts.times(time_for_each(process))
  starts = demand.starts(:process(process), good_parts)
  seconds = seconds_for_each(process)
  work = starts.times(seconds)
  running = calendar.day_seconds.times(process.uptime else whole(1))
  proof fraction.product_of_equals(
    starts.exact(),
    seconds.exact(),
    exact_starts,
    time_for_each(process),
  )
  proof fraction.quotient_of_equals(
    work.exact(),
    running.exact(),
    exact_work,
    running_time(process, calendar),
  )
  work.over(running)
}

fn seconds_for_each(process: Process) -> Fraction {
  claim result.exact().equals(time_for_each(process))

  changeover = process.changeover else return process.seconds
  share = changeover.seconds.over(changeover.parts)
  spec work = process.seconds.exact()
  spec exact_share = changeover.seconds.exact().over(changeover.parts.exact())
  proof fraction.sum_of_equals(work, share.exact(), work, exact_share)
  process.seconds.plus(share)
}
