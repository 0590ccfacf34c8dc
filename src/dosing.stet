// Finds shares that suit whole weighing steps of the most potent ingredients.
//
// One step of an amino acid can be several times what a stage needs. It may then pay to leave it
// out of one silo, and have every stage draw a little on the other. Such shares look poor before
// rounding, so this rounds one dose at a time, and lets the shares follow.
import parallel
import ./alternation
import ./model { Hold, Mix, Model }

pub data Beam {
  width: Size,            // how many partly rounded mixes are kept
  depth: Int,             // how many times each is split
  keeping: Size? = none,  // a barred ingredient that every mix has to keep
}

// An ingredient is potent if one step of it moves some level by this much of its limit.
const potent_step = 0.05

// A mix, and the ranges that its doses are held to.
data Trial { holds: List<Hold>, mix: Mix }

// The cheapest mixes below `cutoff` that are found by rounding this one's doses.
pub fn round(model: Model, mix: Mix, steps_per_batch: F64, beam: Beam, cutoff: F64) -> List<Mix> {
  var choices = choices_of_barred(model, mix, 1.0 / steps_per_batch)
  if beam.keeping is some(ingredient) {
    choices.retain(
      holds => holds.any(hold => hold.variable % mix.a.size == ingredient and hold.low > 0.0)
    )
  }

  parallel
    .map(choices, holds => round_from(model, Trial { holds, mix }, steps_per_batch, beam, cutoff))
    .flat_map(mixes => mixes)
}

// An ingredient that's barred from some stages pins them to the other silo, so their shares can't
// follow the doses. Whether it's worth that only shows at the end, so it's decided first: the mix
// keeps all such ingredients that it has, or just one of the main two, or none.
fn choices_of_barred(model: Model, mix: Mix, step: F64) -> List<List<Hold>> {
  fractions = mix.a + mix.b
  barred = List
    .filled_by(fractions.size, at => Size(at))
    .filter(at => model.diets.any(diet => diet.barred.has(at % mix.a.size)))
  used = barred.filter(at => fractions[at] >= step).sorted_by(at => -fractions[at])
  var choices: List<List<Hold>> = [used.map(variable => Hold { variable, low: step, high: 1.0 })]
  if used.is_empty() { return choices }

  none_kept = barred.map(variable => Hold { variable, low: 0.0, high: 0.0 })
  choices.push(none_kept)
  if used.size > 1 {
    for kept in used[..2] {
      others = none_kept.filter(hold => hold.variable != kept)
      choices.push(others + [Hold { variable: kept, low: step, high: 1.0 }])
    }
  }

  choices
}

fn round_from(
  model: Model,
  start: Trial,
  steps_per_batch: F64,
  beam: Beam,
  cutoff: F64,
) -> List<Mix> {
  potent = model.most_potent_first().filter(at => model.potency(at) > potent_step * steps_per_batch)
  var trials: List<Trial> = [start.settled(model) else return []]
  for _ in 0..beam.depth {
    var kept = List<Trial>(), halves = List<Trial>()
    for trial in trials {
      doses = (trial.mix.a + trial.mix.b).map(fraction => fraction * steps_per_batch)
      if potent.first_where(at => not is_whole(doses[at])) is some(variable) {
        below = doses[variable].floor()
        halves.push(trial.holding(variable, 0.0, below / steps_per_batch))
        halves.push(trial.holding(variable, (below + 1.0) / steps_per_batch, 1.0))
      } else {
        kept.push(trial)
      }
    }

    kept.append(parallel.map(halves, half => half.settled(model)).filter_map(trial => trial))
    trials = kept.filter(trial => trial.mix.cost < cutoff).sorted_by(trial => trial.mix.cost)
    trials.truncate(beam.width)
  }

  trials.map(trial => trial.mix)
}

fn is_whole(steps: F64) -> Bool { (steps - steps.round()).abs() <= 1e-4 }

fn Trial.holding(self, variable: Size, low: F64, high: F64) -> Trial {
  Trial { ..self, holds: @holds + [Hold { variable, low, high }] }
}

fn Trial.settled(self, model: Model) -> Trial? {
  Trial { ..self, mix: try alternation.resettle(Model { ..model, holds: @holds }, @mix.shares) }
}
