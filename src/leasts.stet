// Decides which ingredients each silo has, on a farm where a least is a large part of a batch.
//
// A silo then has room for only a few of them, and the stages may have to blend two feeds that are
// nothing like the unrounded ones. So this closes one wide gap at a time, and looks for the shares
// afresh after each.
import ./alternation
import ./beam { Beam, Trial }
import ./ladder { Gap }
import ./model { Mix, Model, ShareHold }

// A gap between two rungs is wide if it's this much of a batch.
const wide = 0.1

// Each of these is tried as every stage's share.
const fresh_starts = [0.5, 0.7, 0.9]

// Choices below `cutoff` that leave no fraction in a wide gap, cheapest first. There are none
// unless some least is that large.
pub fn choices(model: Model, mix: Mix, beam: Beam, cutoff: F64) -> List<Trial> {
  if not model.ladders.any(each => each.least > each.step and each.fraction(each.least) >= wide) {
    return []
  }

  // The first stage draws mostly on silo A, or else each choice would come again with the silos
  // swapped.
  start = Trial { share_holds: [ShareHold { stage: 0, low: 0.5, high: 1.0 }], mix }
  beam.search(start, :finished, cutoff, trial => split(model, trial), trial => settle(model, trial))
}

fn split(model: Model, trial: Trial) -> [Trial; 2]? {
  (variable, gap) = try worst_gap(model, trial.mix)
  trial.either_side(model, variable, gap)
}

// The variable that's furthest inside a wide gap.
fn worst_gap(model: Model, mix: Mix) -> (Size, Gap)? {
  var worst: (Size, Gap)? = none, furthest = 0.0
  for variable, fraction in mix.a + mix.b {
    ladder = model.ladder(variable)
    gap = ladder.gap_around(fraction, 1e-4) else continue
    if ladder.fraction(gap.above - gap.below) < wide { continue }
    distance = min(fraction - ladder.fraction(gap.below), ladder.fraction(gap.above) - fraction)
    if distance > furthest { (worst, furthest) = ((variable, gap), distance) }
  }

  worst
}

// The cheapest mix that's found from the trial's own shares, or from fresh ones.
fn settle(model: Model, trial: Trial) -> Mix? {
  held = trial.held(model)
  last = trial.mix.shares.map(share => if trial.mix.shares[0] < 0.5 { 1.0 - share } else { share })
  starts = [last] + fresh_starts.map(share => List.filled(last.size, share))
  starts.filter_map(shares => alternation.resettle(held, shares)).min_by(mix => mix.cost)
}
