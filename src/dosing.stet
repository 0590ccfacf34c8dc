// Finds shares that suit whole weighing steps of the most potent ingredients.
//
// One step of an amino acid can be several times what a stage needs. It may then pay to leave it
// out of one silo, and have every stage draw a little on the other. Such shares look poor before
// rounding, so this rounds one dose at a time, and lets the shares follow.
import parallel
import ./alternation
import ./model { Hold, Mix, Model }

// How many partly rounded mixes are kept, and how many times each is split.
pub data Beam { width: Size, depth: Int }

// An ingredient is potent if one step of it moves some level by this much of its limit.
const potent_step = 0.05

// A mix, and the ranges that its doses are held to.
data Trial { holds: List<Hold>, mix: Mix }

// The cheapest mixes below `cutoff` that are found by rounding this one's doses, cheapest first.
pub fn round(model: Model, mix: Mix, steps_per_batch: F64, beam: Beam, cutoff: F64) -> List<Mix> {
  potent = model.most_potent_first().filter(at => model.potency(at) > potent_step * steps_per_batch)
  var trials: List<Trial> = [Trial { holds: model.holds, mix }]
  for _ in 0..beam.depth {
    var kept = List<Trial>(), halves = List<Trial>()
    for trial in trials {
      doses = (trial.mix.a + trial.mix.b).map(fraction => fraction * steps_per_batch)
      if potent.first_where(at => not is_whole(doses[at])) is some(variable) {
        below = doses[variable].floor()
        halves.push(trial.holding(variable, 0.0, below / steps_per_batch))
        halves.push(trial.holding(variable, (below + 1.0) / steps_per_batch, 1.0))
      } else {
        kept.push(trial)
      }
    }

    kept.append(parallel.map(halves, half => half.settled(model)).filter_map(trial => trial))
    trials = kept.filter(trial => trial.mix.cost < cutoff).sorted_by(trial => trial.mix.cost)
    trials.truncate(beam.width)
  }

  trials.map(trial => trial.mix)
}

// The same, without the ingredients that any stage bars. Such an ingredient pins those stages to
// one silo, so the shares can't follow the doses. There's nothing to try if the mix has none.
pub fn round_without_barred(model: Model, mix: Mix, steps_per_batch: F64, beam: Beam) -> List<Mix> {
  if model.diets.all(diet => diet.allows(mix.a) and diet.allows(mix.b)) { return [] }

  var holds = List<Hold>()
  for ingredient in model.diets.flat_map(diet => diet.barred) {
    for variable in [ingredient, mix.a.size + ingredient] {
      holds.push(Hold { variable, low: 0.0, high: 0.0 })
    }
  }

  start = Trial { holds, mix }.settled(model) else return []
  round(Model { ..model, holds }, start.mix, steps_per_batch, beam, F64.infinity())
}

fn is_whole(steps: F64) -> Bool { (steps - steps.round()).abs() <= 1e-4 }

fn Trial.holding(self, variable: Size, low: F64, high: F64) -> Trial {
  Trial { ..self, holds: @holds + [Hold { variable, low, high }] }
}

fn Trial.settled(self, model: Model) -> Trial? {
  Trial { ..self, mix: try alternation.resettle(Model { ..model, holds: @holds }, @mix.shares) }
}
