// Alternates the linear programs for the recipes and for the shares, until the cost stops falling.
import ./model { Mix, Model }

const first_reach = 0.25
const last_reach = 0.002  // This is well below the finest blend step.
const max_rounds = 60

// Returns a mix that no small change improves. Another start may lead to a cheaper one.
pub fn settle(model: Model, start: [F64]) -> Mix? {
  var mix = try model.best_recipes(stretched(start)), reach = first_reach
  for _ in 0..max_rounds {
    shares = model.best_shares(mix, reach) else break
    moved = distance(shares, mix.shares)
    if moved < last_reach { break }

    if model.best_recipes(stretched(shares)) is some(next) and next.cost < mix.cost - 1e-9 {
      mix = next
    } else {
      reach = moved / 2.0
    }
  }

  mix
}

// Spreads the shares out to run from 0 to 1. That loses nothing, as the silos can hold the two
// outermost stages' feeds. It gives the feeder's steps their finest effect, and frees each silo
// from one stage's bars.
fn stretched(shares: [F64]) -> List<F64> {
  var low = 1.0, high = 0.0
  for share in shares { (low, high) = (min(low, share), max(high, share)) }
  if high - low < last_reach { return copy shares }
  shares.map(share => (share - low) / (high - low))
}

fn distance(shares: [F64], others: [F64]) -> F64 {
  var farthest = 0.0
  for stage, share in shares { farthest = max(farthest, (share - others[stage]).abs()) }
  farthest
}
