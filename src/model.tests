// Works out a generated factory's figures straight from README.md and NOTES.md, by trying every
// branch. It shares only the arithmetic of fractions with the program, since ties need exact
// figures.
import graph
import ./fraction { Fraction, Positive, whole }
import ./samples { Item, Variation }

pub data Model { items: List<Item>, variation: Variation }

pub fn Model.demand(self, at: Int) -> Positive {
  if at == 0 { return whole(6) }
  var total = whole(0)
  for (user, quantity) in @items[at].feeds {
    total =
      total.plus(@starts(user).times(whole(u64(quantity.top))).over(whole(u64(quantity.bottom))))
  }

  total
}

pub fn Model.starts(self, at: Int) -> Positive {
  scrap = @items[at].extras.scrap else return @demand(at)
  @demand(at).times(whole(scrap.bottom)).over(whole(scrap.bottom - scrap.top))
}

pub fn Model.takt_seconds(self, at: Int) -> Fraction {
  whole(u64(@variation.day_hours) * 3600).over(@demand(at))
}

// What a process's load would be with this many stations, as a percentage.
pub fn Model.load_with(self, at: Int, stations: Positive) -> Fraction {
  extras = @items[at].extras
  var hours = @starts(at).times(whole(u64(@items[at].amount)))
  if extras.changeover is some(batch) {
    hours = hours.plus(@starts(at).over(whole(batch.parts)).times(whole(u64(batch.hours))))
  }

  var available = stations.times(whole(@variation.day_hours))
  if extras.uptime is some(uptime) {
    available = available.times(whole(uptime.top)).over(whole(uptime.bottom))
  }

  hours.times(whole(100)).over(available)
}

pub fn Model.load(self, at: Int) -> Fraction? {
  @items[at].extras.stations.map(count => @load_with(at, whole(count)))
}

pub fn Model.is_overloaded(self, at: Int) -> Bool {
  @load(at) is some(load) and not load.is_at_most(whole(100))
}

// Returns it with its load.
pub fn Model.bottleneck(self) -> (Int, Positive)? {
  loaded = @variation.listing(@items).filter_map(at => (at, try Positive.of(try @load(at))))
  loaded.first_where(((_, load)) => loaded.all(((_, other)) => other.is_at_most(load)))
}

// How many processes have no `stations` line, and need at least one station.
pub fn Model.left_out(self) -> Int {
  List.filled_by(@items.size, at => at).count(at => {
    @items[at].kind == :process
      and @items[at].extras.stations is none
      and whole(1).is_at_most(@stations_needed(at))
  })
}

// Tries ever smaller steps, to find the most stations that are still too few.
pub fn Model.stations_needed(self, at: Int) -> Fraction {
  if @load_with(at, whole(1)).is_zero() { return whole(0) }
  var too_few = whole(0), steps: List<Fraction> = [whole(1)]
  while not @load_with(at, steps[steps.size - 1]).is_at_most(whole(100)) {
    steps.push(steps[steps.size - 1].times(whole(2)))
  }

  for step in reverse steps {
    if not @load_with(at, too_few.plus(step)).is_at_most(whole(100)) {
      too_few = too_few.plus(step)
    }
  }

  too_few.plus(whole(1))
}

pub fn Model.days(self, at: Int) -> Fraction {
  amount = whole(u64(@items[at].amount))
  match @items[at].kind {
    some(:process) => amount.over(whole(@variation.day_hours))
    some(:stock) => amount.over(@demand(at))
    some(:supplier) if @items[at].delivery is some(time) => {
      unit_days = if time.unit is :week | :weeks { @variation.week_days } else { 1 }
      whole(u64(time.halves) * unit_days).over(whole(2))
    }
    else => whole(0)
  }
}

pub fn Model.days_along(self, branch: [Int]) -> Fraction {
  var total = whole(0)
  for at in branch { total = total.plus(@days(at)) }
  total
}

// Counts only the work.
pub fn Model.seconds_along(self, branch: [Int]) -> Fraction {
  whole(u64(branch.filter(at => @items[at].kind == :process).sum(at => @items[at].amount * 3600)))
}

pub fn Model.waits(self, branch: [Int]) -> List<Int> {
  branch.filter(at => @items[at].kind == :stock or @items[at].delivery is not none)
}

// Every way from an item to the customer, in the order of the `feeds` lines. A planner has none.
fn Model.ways_from(self, at: Int) -> List<List<Int>> {
  if at == 0 { return [[0]] }
  @items[at].feeds.flat_map(((user, _)) => @ways_from(user).map(rest => [at] + rest))
}

fn Model.first_slowest(self, branches: [List<Int>]) -> List<Int> {
  times = branches.map(branch => @days_along(branch))
  first = times.find_where(time => times.all(other => other.is_at_most(time)))
  branches[first else panic("one branch is slowest")]
}

pub fn Model.slowest_way(self, from: Int) -> List<Int> { @first_slowest(@ways_from(from)) }

// A branch starts at an item that nothing feeds.
pub fn Model.slowest_branch(self) -> List<Int> {
  fed = @items.flat_map(item => item.feeds.map(((user, _)) => user))
  starts = @variation.listing(@items).filter(at => not fed.has(at))
  @first_slowest(starts.flat_map(at => @ways_from(at)))
}

pub fn Model.position(self, name: Str) -> Int {
  @items.find_where(item => item.name == name) else panic("{name} is listed")
}

// An item, the planners that tell it, the planners that tell those, and so on.
pub fn Model.planners_behind(self, receiver: Int) -> Set<Int> {
  graph.reachable([receiver], at => {
    @items[at].senders.filter(sender => @items[sender].kind == :planner)
  })
}
