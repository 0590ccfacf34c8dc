// Rounds a mix's trickles and then its potent doses, one at a time, and lets the shares follow.
//
// A trickle is a share that's less than the feeder's least. It's either shut off or raised, and may
// have to move so far that the other stages can't stay where they are.
//
// One weighing step of an amino acid can be several times what a stage needs. It may then pay to
// leave it out of one silo, and have every stage draw a little on the other. Such shares look poor
// before rounding.
import parallel
import ./alternation
import ./beam { Beam, Trial }
import ./ladder { Gap }
import ./model { Hold, Mix, Model, ShareHold }

// An ingredient is potent if one step of it moves some level by this much of its limit.
const potent_step = 0.05

// The cheapest mixes below `cutoff` that are found by rounding this one's trickles and doses.
// `kept` is a barred ingredient that they all have to keep, if any.
pub fn round(model: Model, mix: Mix, beam: Beam, cutoff: F64, kept: Size? = none) -> List<Mix> {
  var choices = choices_of_barred(model, mix)
  if kept is some(ingredient) {
    choices.retain(
      holds => holds.any(hold => hold.variable % mix.a.size == ingredient and hold.low > 0.0)
    )
  }

  parallel
    .map(choices, holds => round_from(model, Trial { holds, mix }, beam, cutoff))
    .flat_map(mixes => mixes)
}

// An ingredient that's barred from some stages pins them to the other silo, so their shares can't
// follow the doses. Whether it's worth that only shows at the end, so it's decided first: the mix
// keeps all such ingredients that it has, or just one of the main two, or none.
fn choices_of_barred(model: Model, mix: Mix) -> List<List<Hold>> {
  fractions = mix.a + mix.b
  barred = List
    .filled_by(fractions.size, at => Size(at))
    .filter(at => model.diets.any(diet => diet.barred.has(at % mix.a.size)))
  used = barred.filter(at => fractions[at] >= one_step(model, at)).sorted_by(at => -fractions[at])
  var choices: List<List<Hold>> = [used.map(variable => keeping(model, variable))]
  if used.is_empty() { return choices }

  none_kept = barred.map(variable => Hold { variable, low: 0.0, high: 0.0 })
  choices.push(none_kept)
  if used.size > 1 {
    for kept in used[..2] {
      others = none_kept.filter(hold => hold.variable != kept)
      choices.push(others + [keeping(model, kept)])
    }
  }

  choices
}

fn one_step(model: Model, variable: Size) -> F64 {
  ladder = model.ladder(variable)
  F64(ladder.step) / F64(ladder.batch)
}

// Holds an ingredient that a mix has to at least its lightest weight.
fn keeping(model: Model, variable: Size) -> Hold {
  ladder = model.ladder(variable)
  lightest = ladder.above(0) else panic("the model leaves out what no weight suits")
  Hold { variable, low: ladder.fraction(lightest), high: 1.0 }
}

fn round_from(model: Model, start: Trial, beam: Beam, cutoff: F64) -> List<Mix> {
  order = model.most_potent_first().sorted_by(at => -model.potency(at) * one_step(model, at))
  mix = settle(model, start) else return []
  trials = beam.search(
    Trial { ..start, mix },
    :cheapest,
    cutoff,
    trial => split(model, trial, order),
    trial => settle(model, trial),
  )
  trials.map(trial => trial.mix)
}

fn split(model: Model, trial: Trial, order: [Size]) -> [Trial; 2]? {
  if worst_trickle(model, trial.mix) is some([shut, running]) {
    return [trial.holding_share(shut), trial.holding_share(running)]
  }

  (variable, gap) = try next_dose(model, trial.mix, order)
  trial.either_side(model, variable, gap)
}

fn settle(model: Model, trial: Trial) -> Mix? {
  alternation.resettle(trial.held(model), trial.mix.shares)
}

// The first variable that's between two rungs which are a potent step apart.
fn next_dose(model: Model, mix: Mix, order: [Size]) -> (Size, Gap)? {
  fractions = mix.a + mix.b
  for variable in order {
    ladder = model.ladder(variable)
    gap = ladder.gap_around(fractions[variable], 1e-4) else continue
    gaps_per_batch = F64(ladder.batch) / F64(gap.above - gap.below)
    if model.potency(variable) > potent_step * gaps_per_batch { return (variable, gap) }
  }

  none
}

// For the stage whose share is furthest from any that the least share allows, the ranges that it
// may have on either side.
fn worst_trickle(model: Model, mix: Mix) -> [ShareHold; 2]? {
  least = try model.least_share
  distances = mix.shares.map(share => {
    lesser = min(share, 1.0 - share)
    min(lesser, least - lesser)
  })

  stage = try distances.find_max_by(distance => distance)
  if distances[stage] < 1e-6 { return none }

  shut = mix.shares[stage].round()
  (low, high) = if least <= 0.5 {
    (least, 1.0 - least)
  } else {
    (1.0 - shut, 1.0 - shut)  // The silos can't run together.
  }

  [ShareHold { stage, low: shut, high: shut }, ShareHold { stage, low, high }]
}
