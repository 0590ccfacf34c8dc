// Decides which ingredients each silo has, on a farm where a least is a large part of a batch.
//
// A silo then has room for only a few of them, and the stages may have to blend two feeds that are
// nothing like the unrounded ones. So this closes one wide gap at a time, and looks for the shares
// afresh after each.
import parallel
import ./alternation
import ./ladder { Gap }
import ./model { Hold, Mix, Model, ShareHold }

// A gap between two rungs is wide if it's this much of a batch.
const wide = 0.1

// How many partly decided choices are kept, and how many times each is split.
const beam_width = 16
const beam_depth = 40

// Each of these is tried as every stage's share.
const fresh_starts = [0.5, 0.7, 0.9]

// The ranges that some fractions are held to, and the cheapest mix that was found within them.
pub data Choice { holds: List<Hold>, mix: Mix }

// Choices below `cutoff` that leave no fraction in a wide gap, cheapest first. There are none
// unless some least is that large.
pub fn choices(model: Model, start: Mix, cutoff: F64) -> List<Choice> {
  if not model.ladders.any(each => each.least > each.step and each.fraction(each.least) >= wide) {
    return []
  }

  var open: List<Choice> = [Choice { holds: [], mix: start }], decided = List<Choice>()
  for _ in 0..beam_depth {
    var halves = List<Choice>()
    for choice in take open {
      if worst_gap(model, choice.mix) is some((variable, gap)) {
        ladder = model.ladder(variable)
        halves.push(choice.holding(variable, 0.0, ladder.fraction(gap.below)))
        halves.push(choice.holding(variable, ladder.fraction(gap.above), 1.0))
      } else {
        decided.push(choice)
      }
    }

    settled = parallel.map(halves, half => half.settled(model)).filter_map(choice => choice)
    open = settled.filter(choice => choice.mix.cost < cutoff).sorted_by(choice => choice.mix.cost)
    open.truncate(beam_width)
  }

  decided.sorted_by(choice => choice.mix.cost)
}

// The variable that's furthest inside a wide gap.
fn worst_gap(model: Model, mix: Mix) -> (Size, Gap)? {
  var worst: (Size, Gap)? = none, furthest = 0.0
  for variable, fraction in mix.a + mix.b {
    ladder = model.ladder(variable)
    gap = ladder.gap_around(fraction, 1e-4) else continue
    if ladder.fraction(gap.above - gap.below) < wide { continue }
    distance = min(fraction - ladder.fraction(gap.below), ladder.fraction(gap.above) - fraction)
    if distance > furthest { (worst, furthest) = ((variable, gap), distance) }
  }

  worst
}

fn Choice.holding(self, variable: Size, low: F64, high: F64) -> Choice {
  Choice { ..self, holds: @holds + [Hold { variable, low, high }] }
}

// The first stage draws mostly on silo A, or else each choice would come again with the silos
// swapped.
pub fn Choice.held(self, model: Model) -> Model {
  Model { ..model, holds: @holds, share_holds: [ShareHold { stage: 0, low: 0.5, high: 1.0 }] }
}

fn Choice.settled(self, model: Model) -> Choice? {
  held = @held(model)
  last = @mix.shares.map(share => if @mix.shares[0] < 0.5 { 1.0 - share } else { share })
  starts = [last] + fresh_starts.map(share => List.filled(last.size, share))
  mixes = starts.filter_map(shares => alternation.resettle(held, shares))
  Choice { ..self, mix: try mixes.min_by(mix => mix.cost) }
}
