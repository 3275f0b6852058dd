// Carries the customer's demand back through the quantity that each assembly needs.
import ./factory { Feed, Stages }
import ./fraction { Fraction, Positive, Ratio, whole }

// What these feeds take in a day: each user's demand times its quantity, added up.
pub spec fn taken_by(feeds: [Feed], demands: [Positive]) -> Ratio {
  feed = feeds.last() else return Ratio.zero()
  others = taken_by(feeds[..feeds.size - 1], demands)
  user = demands.get(feed.user) else return others
  others.plus(user.exact().times(feed.quantity.exact()))
}

pub spec fn is_demand_of(stages: Stages, demands: [Positive], at: Int) -> Bool {
  0 <= at < min(stages.size, demands.size)
    and if stages[at].role is :customer(ordered) {
      demands[at] == ordered
    } else {
      demands[at].exact().equals(taken_by(stages[at].feeds, demands[..at]))
    }
}

// Returns how many parts each stage has to pass on in a working day.
pub fn daily(stages: Stages) -> List<Positive> {
  claim result.size == stages.size
  claim every at in 0..stages.size { is_demand_of(stages, result, at) }

  var demands = List<Positive>()
  for stage in stages {
    demands.push(
      if stage.role is :customer(ordered) { ordered } else { taken(stage.feeds, demands) }
    )
  }

  demands
}

fn taken(feeds: [Feed], demands: [Positive]) -> Fraction {
  claim result.exact().equals(taken_by(feeds, demands))

  var total = whole(0)
  for at, feed in feeds {
    // The total is in lowest terms and the claim's sum isn't, so the lemma below joins the two.
    invariant total.exact().equals(taken_by(feeds[..at], demands))

    share = demands[feed.user].times(feed.quantity)
    spec exact_share = demands[feed.user].exact().times(feed.quantity.exact())
    proof fraction.sum_of_equals(
      total.exact(),
      share.exact(),
      taken_by(feeds[..at], demands),
      exact_share,
    )
    total = total.plus(share)
  }

  total
}
