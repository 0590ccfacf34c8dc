// Alternates the linear programs for the recipes and for the shares, until the cost stops falling.
import parallel
import ./model { Mix, Model }

const last_reach = 0.002  // This is well below the finest blend step.

// A move that saves less than `least_saving` is divided by `retreat` and tried again.
data Pace { first_reach: F64, retreat: F64, least_saving: F64, max_rounds: Int }

const patient = Pace { first_reach: 0.25, retreat: 2.0, least_saving: 1e-9, max_rounds: 60 }
const brisk = Pace { first_reach: 0.1, retreat: 3.0, least_saving: 1e-5, max_rounds: 12 }

// Returns a mix that no small change improves. Another start may lead to a cheaper one.
pub fn settle(model: Model, start: [F64]) -> Mix? {
  alternate(model, start, patient, shares => model.best_recipes(stretched(shares)))
}

pub fn settle_all(model: Model, starts: [List<F64>]) -> List<Mix> {
  parallel.map(starts, start => settle(model, start)).filter_map(mix => mix)
}

// Lets settled shares follow a change to the model's holds. They aren't stretched, since the silos
// may no longer be free to hold any feed.
pub fn resettle(model: Model, start: [F64]) -> Mix? {
  alternate(model, start, brisk, shares => model.best_recipes(shares))
}

fn alternate(model: Model, start: [F64], pace: Pace, mix_for: fn([F64]) -> Mix?) -> Mix? {
  var mix = try mix_for(start), reach = pace.first_reach
  for _ in 0..pace.max_rounds {
    shares = model.best_shares(mix, reach) else break
    moved = distance(shares, mix.shares)
    if moved < last_reach { break }

    if mix_for(shares) is some(next) and next.cost < mix.cost - pace.least_saving {
      mix = next
    } else {
      reach = moved / pace.retreat
    }
  }

  mix
}

// Spreads the shares out to run from 0 to 1. That loses nothing, as the silos can hold the two
// outermost stages' feeds. It gives the feeder's steps their finest effect, and frees each silo
// from one stage's bars.
fn stretched(shares: [F64]) -> List<F64> {
  var low = 1.0, high = 0.0
  for share in shares { (low, high) = (min(low, share), max(high, share)) }
  if high - low < last_reach { return copy shares }
  shares.map(share => (share - low) / (high - low))
}

fn distance(shares: [F64], others: [F64]) -> F64 {
  var farthest = 0.0
  for stage, share in shares { farthest = max(farthest, (share - others[stage]).abs()) }
  farthest
}
