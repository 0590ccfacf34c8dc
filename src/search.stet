// Looks for a cheap plan on a farm of any size: it settles each start, lists the feeder's settings
// near the best results and those that suit whole doses, and rounds recipes for the most promising
// of those.
import parallel
import ./alternation
import ./beam { Beam }
import ./cost
import ./trickles_and_doses
import ./farm { Farm, Price }
import ./feeder
import ./leasts
import ./model { Mix, Model }
import ./plan { Percent, Plan }
import ./rounding { just_below, to_shares }
import ./starts

// How hard to look. It's counted in work and not in time, so that every machine gives the same
// plan.
data Effort {
  starts: Size,  // how many starts are drawn at random
  visits: Int,   // how many settings have their neighbors tried
  beam: Beam,
  kept: Size? = none,  // a barred ingredient that the beam has to keep
  passes: List<Pass>,
  sweep: Int = 1_000_000,       // the most work that's spent on rounding every setting
  tries_uniform: Bool = false,  // whether each blend is tried for all the stages at once
  tries_leasts: Bool = false,   // whether large leasts get a search of their own
}

// One pass of rounding over the most promising settings.
data Pass { settings: Size, splits_per_ingredient: Int, margin: Int = 0 }

const full_effort = Effort {
  starts: 120,
  visits: 60,
  beam: Beam { width: 16, depth: 24 },
  passes: [
    Pass { settings: 8, splits_per_ingredient: 30, margin: 32 },
    Pass { settings: 8, splits_per_ingredient: 30, margin: 8 },
    Pass { settings: 8, splits_per_ingredient: 30, margin: 2 },
    Pass { settings: 200, splits_per_ingredient: 10 },
    Pass { settings: 16, splits_per_ingredient: 100 },
    Pass { settings: 4, splits_per_ingredient: 400 },
  ],
  tries_uniform: true,
  tries_leasts: true,
}

// Fixed doses that differ leave few settings, and those can be hard to round. Stages with the same
// dose have the same blend, and one's min may be another's max.
const passes_for_schedules = [
  Pass { settings: 200, splits_per_ingredient: 100 },
  Pass { settings: 8, splits_per_ingredient: 1000 },
]

// A rival is looked for several times for each unused ingredient.
const rival_effort = Effort {
  starts: 8,
  visits: 20,
  beam: Beam { width: 4, depth: 16 },
  passes: [
    Pass { settings: 2, splits_per_ingredient: 10, margin: 8 },
    Pass { settings: 2, splits_per_ingredient: 10, margin: 2 },
    Pass { settings: 16, splits_per_ingredient: 10 },
    Pass { settings: 2, splits_per_ingredient: 100 },
  ],
}

// An ingredient that some stage bars needs quite other blends than the plan's, so it gets a second
// look before the search gives up.
fn second_look(ingredient: Size) -> Effort {
  Effort {
    starts: 0,
    visits: 0,
    beam: full_effort.beam,
    kept: ingredient,
    passes: [Pass { settings: 1, splits_per_ingredient: 100 }],
    sweep: 0,
  }
}

// In blend steps. It can take a long move to save a whole step of a costly ingredient.
const adjusting_strides = [1, 4, 12]
const adjusting_splits_per_ingredient = 30

const first_splits_per_ingredient = 30
const sweeping_splits_per_ingredient = 100

// Where leasts are large, this many choices of ingredients each get this pass.
const beam_for_leasts = Beam { width: 16, depth: 40 }
const choices_of_leasts = 16
const pass_for_leasts = Pass { settings: 128, splits_per_ingredient: 10 }

// This many settings are rounded at once, and then the cutoff is lowered.
const wave_size = 8

// Returns none if no plan was found, which doesn't show that there's none.
pub fn cheapest_plan(farm: Farm) -> Plan? {
  // A Plan only keeps the rules of its own farm, so that has to be this one.
  claim is_for(result, farm)

  model = Model(farm)
  var effort = copy full_effort
  if not model.schedules.is_empty() { effort.passes.extend(passes_for_schedules) }
  round_cheapest(farm, model, unrounded_mixes(farm, model), F64.infinity(), effort)
}

spec fn is_for(found: Plan?, farm: Farm) -> Bool {
  if found is some(plan) { plan.farm == farm } else { true }
}

// Where the alternation ends up from each of many starts.
pub fn unrounded_mixes(farm: Farm, model: Model) -> List<Mix> {
  mixes = settle_all(model, starts.varied(farm, full_effort.starts))
  best = mixes.min_by(mix => mix.cost) else return []

  var roomier = List<List<F64>>()
  for ingredient in 0..farm.ingredients.size {
    for start in starts.making_room_for(farm, ingredient, best.shares) {
      roomier.push_unique(start)
    }
  }

  mixes + settle_all(model, roomier)
}

// The best plan that's found with one ingredient at another price, if it costs less than this plan.
// `last` is the rival that was found at a lower price, if any.
pub fn rival_plan(plan: Plan, ingredient: Size, price: Price, last: Plan?) -> Plan? {
  claim is_for(result, plan.farm.with_price(ingredient, price))

  farm = plan.farm.with_price(ingredient, price)
  model = Model(farm)
  shares = to_shares(plan.draft.blends)
  var nearby = starts.making_room_for(farm, ingredient, shares)
  nearby.push_unique(shares)
  mixes = settle_all(model, nearby + starts.varied(farm, rival_effort.starts))

  to_beat = cost.per_piglet(plan)
  cutoff = F64(to_beat) / F64(cost.parts_per_krone(farm)) / model.cost_unit

  // A longer search found these blends, and this one may not find them again.
  var known: List<List<Percent>> = [plan.draft.blends]
  if last is some(earlier) { known.push_unique(earlier.draft.blends) }
  var found = round_cheapest(farm, model, mixes, just_below(cutoff), rival_effort, known)
  if found is none and farm.stages.any(stage => stage.barred.has(ingredient)) {
    found = round_cheapest(farm, model, mixes, just_below(cutoff), second_look(ingredient))
  }

  rival = try found
  if cost.per_piglet(rival) < to_beat { rival } else { none }
}

fn settle_all(model: Model, all_starts: [List<F64>]) -> List<Mix> {
  parallel.map(all_starts, start => alternation.settle(model, start)).filter_map(mix => mix)
}

fn round_cheapest(
  farm: Farm,
  model: Model,
  mixes: [Mix],
  cutoff: F64,
  effort: Effort,
  known: List<List<Percent>> = [],
) -> Plan? {
  claim is_for(result, farm)

  settings = feeder.settings_near(model, mixes, farm.equipment, effort.visits)
  var best = Best { plan: none, cutoff }

  // The best setting goes first, so that it wins a tie. It's often simpler.
  var first = settings.first_items(1).map(setting => setting.blends)
  for blends in known + dosed_blends(farm, model, mixes, cutoff, effort) {
    first.push_unique(blends)
  }

  best.try_rounding(farm, model, first, first_splits_per_ingredient)
  for pass in effort.passes {
    var chosen = List<List<Percent>>()
    if best.plan is some(plan) { chosen.push(plan.draft.blends) }
    for setting in settings {
      if chosen.size < pass.settings and setting.cost < best.cutoff {
        chosen.push_unique(setting.blends)
      }
    }

    best.try_rounding(farm, model, chosen, pass.splits_per_ingredient, pass.margin)
    if pass.margin == 0 { best.adjust_blends(farm, model) }
  }

  // If every stage needs the same dose, and it falls between two steps, then the silos have to hold
  // different doses, and the stages have to blend them alike. Nothing shows that before rounding.
  if effort.tries_uniform {
    uniform = feeder.uniform_settings(farm.stages.size, farm.equipment)
    best.try_rounding(farm, model, uniform, sweeping_splits_per_ingredient)
  }

  // A setting's unrounded cost says little if a batch has few steps, so where it's cheap to, this
  // tries them all. The work for each grows about as the cube of the number of ingredients.
  most = effort.sweep / max(farm.ingredients.size, 4).pow(3)
  if feeder.every_setting(farm.stages.size, farm.equipment, most) is some(all) {
    best.try_rounding(farm, model, all, sweeping_splits_per_ingredient)
  }

  if effort.tries_leasts and mixes.min_by(mix => mix.cost) is some(cheapest) {
    best.try_leasts(farm, model, cheapest, effort.visits)
  }

  best.plan
}

// Blends that suit whole steps of the potent ingredients, starting from the cheapest mix.
fn dosed_blends(
  farm: Farm,
  model: Model,
  mixes: [Mix],
  cutoff: F64,
  effort: Effort,
) -> List<List<Percent>> {
  cheapest = mixes.min_by(mix => mix.cost) else return []
  dosed = trickles_and_doses.round(model, cheapest, effort.beam, cutoff, effort.kept)
  dosed.map(mix => feeder.silo_a_first(feeder.nearest_blends(mix.shares, farm.equipment)))
}

// The cheapest plan so far, and the cost that another has to be under.
data Best {
  plan: Plan?,
  cutoff: F64,
  is_adjusted: Bool = false,  // whether the blends near this plan's have been tried
}

fn Best.try_rounding(
  edit self,
  farm: Farm,
  model: Model,
  candidates: [List<Percent>],
  splits_per_ingredient: Int,
  margin: Int = 0,
) {
  claim if is_for(old @plan, farm) { is_for(@plan, farm) }

  splits = splits_per_ingredient * farm.ingredients.size
  for wave in candidates.chunks(wave_size) {
    for found in parallel.map(
      wave,
      blends => rounding.round(farm, model, blends, @cutoff, splits, margin),
    ) {
      if found is some(rounded) and rounded.cost < @cutoff {
        @plan = rounded.plan
        @cutoff = just_below(rounded.cost)
        @is_adjusted = false
      }
    }
  }
}

// Rounds the settings near each of the cheapest ways to meet the large leasts.
fn Best.try_leasts(edit self, farm: Farm, model: Model, start: Mix, visits: Int) {
  claim if is_for(old @plan, farm) { is_for(@plan, farm) }

  for choice in leasts.choices(model, start, beam_for_leasts, @cutoff)
      .first_items(choices_of_leasts) {
    if choice.mix.cost >= @cutoff { break }
    settings = feeder.settings_near(choice.held(model), [choice.mix], farm.equipment, visits)
    chosen = settings.first_items(pass_for_leasts.settings)
      .filter(setting => setting.cost < @cutoff)
      .map(setting => feeder.silo_a_first(setting.blends))
    @try_rounding(farm, model, chosen, pass_for_leasts.splits_per_ingredient)
    @adjust_blends(farm, model)
  }
}

// Coarse steps leave some nutrients to spare, which other blends may make use of. So this moves one
// blend at a time, and rounds again, for as long as that pays.
fn Best.adjust_blends(edit self, farm: Farm, model: Model) {
  claim if is_for(old @plan, farm) { is_for(@plan, farm) }

  while not @is_adjusted and @plan is some(plan) {
    @is_adjusted = true
    nearby = adjusting_strides
      .flat_map(steps => feeder.neighbors(plan.draft.blends, farm.equipment, steps))
      .map(feeder.silo_a_first)
    @try_rounding(farm, model, nearby, adjusting_splits_per_ingredient)
  }
}
