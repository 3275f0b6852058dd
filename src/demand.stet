// Carries the customer's demand back through the quantity that each assembly needs, and the parts
// that each process throws away.
import ./factory { Feed, Role, Stage, Stages }
import ./fraction { Fraction, Positive, Ratio, whole }

// A stage starts demand ÷ (1 − scrap).
pub spec fn starts_for(role: Role, demand: Ratio) -> Ratio {
  :process(process) = role else return demand
  share = process.scrap else return demand
  scrap = share.exact()
  demand.times(Ratio { top: scrap.bottom, bottom: scrap.bottom - scrap.top })
}

// What these feeds take in a day: each user's starts times its quantity, added up.
pub spec fn taken_by(feeds: [Feed], stages: [Stage], demands: [Positive]) -> Ratio {
  feed = feeds.last() else return Ratio.zero()
  others = taken_by(feeds[..feeds.size - 1], stages, demands)
  user = stages.get(feed.user) else return others
  demand = demands.get(feed.user) else return others
  others.plus(starts_for(user.role, demand.exact()).times(feed.quantity.exact()))
}

pub spec fn is_demand_of(stages: Stages, demands: [Positive], at: Int) -> Bool {
  0 <= at < min(stages.size, demands.size)
    and if stages[at].role is :customer(ordered) {
      demands[at] == ordered
    } else {
      demands[at].exact().equals(taken_by(stages[at].feeds, stages, demands[..at]))
    }
}

// Returns how many parts each stage has to pass on in a working day.
pub fn daily(stages: Stages) -> List<Positive> {
  claim result.size == stages.size
  claim every at in 0..stages.size { is_demand_of(stages, result, at) }

  var demands = List<Positive>()
  for stage in stages {
    demands.push(
      if stage.role is :customer(ordered) { ordered } else { taken(stage.feeds, stages, demands) }
    )
  }

  demands
}

// Returns how many parts a stage has to start, to pass on `demand` good ones.
pub fn starts(role: Role, demand: Positive) -> Fraction {
  claim result.exact().equals(starts_for(role, demand.exact()))

  if role is :process(process) and process.scrap is some(scrap) {
    demand.over(whole(1).minus(scrap))
  } else {
    demand
  }
}

fn taken(feeds: [Feed], stages: [Stage], demands: [Positive]) -> Fraction {
  claim result.exact().equals(taken_by(feeds, stages, demands))

  var total = whole(0)
  for at, feed in feeds {
    // The total is in lowest terms and the claim's sum isn't, so the lemma below joins the two.
    invariant total.exact().equals(taken_by(feeds[..at], stages, demands))

    role = stages[feed.user].role
    started = starts(role, demands[feed.user])
    share = started.times(feed.quantity)
    spec exact_starts = starts_for(role, demands[feed.user].exact())
    spec quantity = feed.quantity.exact()
    spec exact_share = exact_starts.times(quantity)
    proof fraction.product_of_equals(started.exact(), quantity, exact_starts, quantity)
    proof fraction.sum_of_equals(
      total.exact(),
      share.exact(),
      taken_by(feeds[..at], stages, demands),
      exact_share,
    )
    total = total.plus(share)
  }

  total
}
