// How a load follows from the stations that the demand would keep busy.
part of capacity

spec fn load_on_one(process: Process, good_parts: Ratio, calendar: Calendar) -> Ratio {
  demand.starts_for(:process(process), good_parts)
    .times(time_for_each(process))
    .over(running_time(process, calendar))
}

proof fn load_is_shared(
  stations: Positive,
  process: Process,
  good_parts: Ratio,
  calendar: Calendar,
  busy: Ratio,
) {
  require busy.equals(load_on_one(process, good_parts, calendar))

  spec load = load_on(stations, process, good_parts, calendar)
  claim load.equals(busy.over(stations.exact()))
  claim every share: Ratio {
    if share.times(stations.exact()).equals(busy) { share.equals(load) }
  }

  alone = load_on_one(process, good_parts, calendar)
  prove load == alone.over(stations.exact())
  fraction.quotient_of_equals(busy, stations.exact(), alone, stations.exact())
}

proof fn rounding_up_is_enough(busy: Ratio, needed: Int, stations: Int, load: Ratio) {
  require 0 <= needed * busy.bottom - busy.top < busy.bottom, stations > 0
  require load.equals(busy.over(Ratio { top: stations, bottom: 1 }))
  claim load.is_at_most(Ratio.one()) == (needed <= stations)
}

proof fn idle_takes_no_time(process: Process, good_parts: Ratio, calendar: Calendar, busy: Ratio) {
  require good_parts.top > 0, busy.equals(load_on_one(process, good_parts, calendar))
  claim (busy.top == 0) == (time_for_each(process).top == 0)

  prove demand.starts_for(:process(process), good_parts).top > 0
}
