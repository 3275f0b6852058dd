// Finds the slowest branch, given the days that a part spends at each stage.
import ./factory { Feed, Stage, Stages }
import ./fraction { Fraction, Ratio }

part proofs/lead_time

pub spec fn feeds_into(stage: Stage, user: Int) -> Bool {
  any feed in stage.feeds { feed.user == user }
}

// A branch is a way that a part can go, from any stage to the customer.
pub spec fn is_branch(stages: [Stage], branch: [Size]) -> Bool {
  if branch.is_empty() or branch[0] >= stages.size { return false }
  if branch.size == 1 { return branch[0] == 0 }
  feeds_into(stages[branch[0]], branch[1]) and is_branch(stages, branch[1..])
}

pub spec fn days_along(branch: [Size], days: [Fraction]) -> Ratio {
  first = branch.first() else return Ratio.zero()
  here = days.get(first) else return Ratio.zero()
  if branch.size == 1 { here.exact() } else { here.exact().plus(days_along(branch[1..], days)) }
}

// The slowest way from a stage to the customer: the stage that it goes to next, and how many days
// it takes, counting the stage itself. The customer has no next stage.
pub data Onward { next: Size?, days: Fraction }

pub data LeadTime {
  days: Fraction,
  branch: List<Size>,
  onward: List<Onward>,  // one for each stage
}

// The lead time is the time along one whole branch, from a stage that nothing feeds, so parallel
// branches are never added together. And the customer is never promised a part sooner than some
// other branch can deliver it.
pub spec fn is_slowest(stages: [Stage], days: [Fraction], found: LeadTime) -> Bool {
  is_branch(stages, found.branch)
    and (every stage in stages { not feeds_into(stage, found.branch[0]) })
    and found.days.exact().equals(days_along(found.branch, days))
    and every other: [Size] {
      if is_branch(stages, other) { days_along(other, days).is_at_most(found.days.exact()) }
    }
}

pub fn find(stages: Stages, days: [Fraction]) -> LeadTime {
  require days.size == stages.size
  claim is_slowest(stages, days, result)
  claim every here in days { here.exact().is_at_most(result.days.exact()) }

  onward = slowest_ways(stages, days)
  start = slowest_start(onward)
  branch = follow(onward, start)
  proof branch_takes_its_days(stages, days, onward, branch)
  proof none_is_slower(stages, days, onward, onward[start].days.exact())
  proof no_stage_is_slower(stages, days, onward, onward[start].days.exact())
  proof nothing_feeds(stages, days, onward, start)
  LeadTime { days: onward[start].days, branch, onward }
}

fn slowest_ways(stages: Stages, days: [Fraction]) -> List<Onward> {
  require days.size == stages.size
  claim are_slowest_ways(stages, days, result)

  var onward: List<Onward> = [Onward { next: none, days: days[0] }]
  for at in 1..stages.size {
    invariant onward.size == at
    invariant every done in 0..at { is_slowest_way(stages, days, onward, done) }

    next = slowest_user(stages[at].feeds, onward)
    onward.push(Onward { next, days: days[at].plus(onward[next].days) })
  }

  onward
}

// A tie goes to the first feed.
fn slowest_user(feeds: [Feed], onward: [Onward]) -> Size {
  proved require feeds.size > 0, every feed in feeds { feed.user < onward.size }
  claim any feed in feeds { feed.user == result }
  claim every feed in feeds { is_no_slower(onward, feed.user, result) }

  var slowest = feeds[0].user
  for at, feed in feeds {
    invariant any earlier in feeds { earlier.user == slowest }
    invariant every done in 0..at { is_no_slower(onward, feeds[done].user, slowest) }

    if not onward[feed.user].days.is_at_most(onward[slowest].days) {
      proof overtakes(onward, slowest, feed.user)
      slowest = feed.user
    }
  }

  slowest
}

// A tie goes to the later stage, so the branch starts at a stage that nothing feeds, even if that
// stage takes no time.
fn slowest_start(onward: [Onward]) -> Size {
  proved require onward.size > 0
  claim every at in 0..onward.size { is_no_slower(onward, at, result) }
  claim every at in result + 1..onward.size { not is_no_slower(onward, result, at) }

  var slowest: Size = 0
  for at, way in onward {
    if onward[slowest].days.is_at_most(way.days) { slowest = at }
  }

  slowest
}

fn follow(onward: [Onward], start: Size) -> List<Size> {
  claim follows(onward, result) and result[0] == start

  var branch: List<Size> = [start]
  while onward[branch[branch.size - 1]].next is some(next) { branch.push(next) }

  branch
}
