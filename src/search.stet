// Rounds recipes for settings of the feeder, and keeps the cheapest plan. planner.stet says which
// settings, and how hard to try.
import parallel
import ./beam { Beam, Trial }
import ./farm { Farm }
import ./feeder { Setting }
import ./leasts
import ./model { Mix, Model }
import ./plan { Percent, Plan }
import ./rounding { just_below }
import ./trickles_and_doses

// This many settings are rounded at once, and then the cutoff is lowered.
const wave_size = 8

pub type Search {
  pub readonly farm: Farm,
  pub readonly model: Model,
  pub readonly best: Plan? = none,
  cheapest_mix: Mix?,
  pub readonly cutoff: F64,   // the cost that another plan has to be under
  settings: List<Setting>,    // those near the mixes, cheapest first
  is_adjusted: Bool = false,  // whether the blends near the best plan's have been tried
}
  // A Plan only keeps the rules of its own farm, so that has to be this one.
  claim if @best is some(plan) { plan.farm == @farm }

// Starts from some unrounded mixes. `visits` is how many of the settings near them have their
// neighbors listed too.
pub fn Search.new(farm: Farm, model: Model, mixes: [Mix], visits: Int, cutoff: F64) -> Search {
  Search {
    farm,
    model,
    cutoff,
    cheapest_mix: mixes.min_by(mix => mix.cost),
    settings: feeder.settings_near(model, mixes, farm.equipment, visits),
  }
}

// Branch and bound may make `splits` for each ingredient. rounding.round explains the margin.
pub fn Search.round(edit self, candidates: [List<Percent>], splits: Int, margin: Int = 0) {
  max_splits = splits * @farm.ingredients.size
  for wave in candidates.chunks(wave_size) {
    for found in parallel.map(
      wave,
      blends => rounding.round(@farm, @model, blends, @cutoff, max_splits, margin),
    ) {
      if found is some(rounded) and rounded.cost < @cutoff {
        @best = rounded.plan
        @cutoff = just_below(rounded.cost)
        @is_adjusted = false
      }
    }
  }
}

// Rounds the cheapest setting, and then the guesses. It goes first so that it wins a tie, since
// it's often simpler.
pub fn Search.round_guesses(edit self, guesses: [List<Percent>], splits: Int) {
  var candidates = @settings.first_items(1).map(setting => setting.blends)
  for blends in guesses { candidates.push_unique(blends) }
  @round(candidates, splits)
}

// Rounds the best plan's setting again, and then the cheapest others, up to `settings` in all.
pub fn Search.round_cheapest(edit self, settings: Size, splits: Int, margin: Int = 0) {
  var candidates = List<List<Percent>>()
  if @best is some(plan) { candidates.push(plan.draft.blends) }
  for setting in @settings {
    if candidates.size < settings and setting.cost < @cutoff {
      candidates.push_unique(setting.blends)
    }
  }

  @round(candidates, splits, margin)
}

// Moves one of the best plan's blends by each of these numbers of blend steps, and rounds again,
// for as long as that pays.
pub fn Search.round_neighbors(edit self, strides: [Int], splits: Int) {
  while not @is_adjusted and @best is some(plan) {
    @is_adjusted = true
    nearby = strides
      .flat_map(steps => feeder.neighbors(plan.draft.blends, @farm.equipment, steps))
      .map(feeder.silo_a_first)
    @round(nearby, splits)
  }
}

// Rounds the cheapest of the settings that suit one choice of ingredients.
pub fn Search.round_choice(edit self, choice: Trial, visits: Int, settings: Size, splits: Int) {
  near = feeder.settings_near(choice.held(@model), [choice.mix], @farm.equipment, visits)
  candidates = near.first_items(settings)
    .filter(setting => setting.cost < @cutoff)
    .map(setting => feeder.silo_a_first(setting.blends))
  @round(candidates, splits)
}

// The settings that the cheapest mix leads to, once its trickles and potent doses are rounded.
pub fn Search.suiting_trickles_and_doses(
  self,
  beam: Beam,
  kept: Size? = none,
) -> List<List<Percent>> {
  start = @cheapest_mix else return []
  mixes = trickles_and_doses.round(@model, start, beam, @cutoff, kept)
  mixes.map(mix => feeder.silo_a_first(feeder.nearest_blends(mix.shares, @farm.equipment)))
}

// The ways to meet any large leasts that the cheapest mix leads to, cheapest first.
pub fn Search.choices_of_ingredients(self, beam: Beam) -> List<Trial> {
  start = @cheapest_mix else return []
  leasts.choices(@model, start, beam, @cutoff)
}
