// Says what's tried to plan a farm, in what order and why, and how hard. That's counted in work and
// not in time, so that every machine gives the same plan.
//
// A small farm has so few recipes that every pair is tried. Any other gets a search, which may miss
// the cheapest plan. It finds *mixes*, which are plans before any rounding, lists the feeder's
// *settings* near them, and rounds recipes for those. `splits` is how far branch and bound may go
// with each setting, for each ingredient.
import ./alternation
import ./beam { Beam }
import ./cost
import ./farm { BlendStep, Equipment, Farm, Price }
import ./feeder
import ./model { Mix, Model }
import ./pairing
import ./plan { Draft, Percent, Plan, accept, keeps_the_rules }
import ./pricing
import ./rounding { just_below, to_shares }
import ./search { Search }
import ./starts

pub fn cheapest_plan(farm: Farm) -> Plan? {
  claim if result is some(plan) { plan.farm == farm }
  claim if farm.is_small() and result is some(plan) { cost.is_floor(cost.spent(plan), farm) }
  claim if farm.is_small() and result is none {
    every draft: Draft { not keeps_the_rules(farm, draft) }
  }

  if farm.is_small() { return pairing.cheapest_plan(farm, none) }

  found = search_for_plan(farm)
  if farm.equipment.blend_step != 1 or Model(farm).schedules.is_empty() { return found }

  // Fixed doses that differ from stage to stage can leave a nutrient just one level, and then it's
  // partly luck which recipes are found. The farmer mustn't do better by asking for less.
  other = plan_with_coarser_feeder(farm, blend_step: 5) else return found
  if found is some(plan) and cost.per_piglet(plan) <= cost.per_piglet(other) {
    found
  } else {
    other
  }
}

// The plan that would be reported with this --blend-step.
fn plan_with_coarser_feeder(farm: Farm, blend_step: BlendStep) -> Plan? {
  claim if result is some(plan) { plan.farm == farm }

  coarse = Farm { ..farm, equipment: Equipment { ..farm.equipment, blend_step } }

  // Pricing the ingredients that are left out can turn up a cheaper plan.
  reported = pricing.advise(try search_for_plan(coarse)).plan
  accept(farm, reported.draft)
    else panic("a finer feeder can be set to every blend of a coarser one")
}

// Each step only looks for a cheaper plan than those before it found. Returns none if no plan was
// found, which doesn't show that there's none.
pub fn search_for_plan(farm: Farm) -> Plan? {
  claim if result is some(plan) { plan.farm == farm }

  var search = start_search(farm)
  try_promising_settings(edit search)
  try_uniform_settings(edit search)
  try_every_setting(edit search)
  try_large_leasts(edit search)
  search.best
}

// Lists the settings near the mixes. Nothing leads from those to the few blends that give fixed
// doses which differ between stages, so the feeder module also works those out exactly.
fn start_search(farm: Farm) -> Search {
  model = Model(farm)
  Search(farm, model, unrounded_mixes(farm, model), visits: 60, cutoff: F64.infinity())
}

// The alternation only finds a mix that no small change improves, so it gets many starts. Then it
// starts again from the best, with room made for each ingredient that some stage bars.
pub fn unrounded_mixes(farm: Farm, model: Model) -> List<Mix> {
  mixes = alternation.settle_all(model, starts.varied(farm, count: 120))
  best = mixes.min_by(mix => mix.cost) else return []

  var roomier = List<List<F64>>()
  for ingredient in 0..farm.ingredients.size {
    for start in starts.making_room_for(farm, ingredient, best.shares) {
      roomier.push_unique(start)
    }
  }

  mixes + alternation.settle_all(model, roomier)
}

fn try_promising_settings(edit search: Search) {
  // Settings that suit the least share and whole steps of an amino acid look poor before rounding,
  // so they're looked for first, by themselves.
  search.round_guesses(search.suiting_trickles_and_doses(Beam { width: 16, depth: 24 }), splits: 30)

  // Among many narrow limits, it may take a margin to find any plan.
  for margin in [32, 8, 2] { search.round_cheapest(settings: 8, splits: 30, margin) }

  // Without one, it tries many settings briefly, and then a few at length.
  for (settings, splits) in [(200, 10), (16, 100), (4, 400)] {
    search.round_cheapest(settings, splits)
    adjust_blends(edit search)
  }

  // Fixed doses that differ leave few settings, and those can be hard to round. Stages with the
  // same dose have the same blend, and one's min may be another's max.
  if not search.model.schedules.is_empty() {
    for (settings, splits) in [(200, 100), (8, 1000)] {
      search.round_cheapest(settings, splits)
      adjust_blends(edit search)
    }
  }
}

// Coarse steps leave some nutrients to spare, which other blends may make use of. It can take a
// long stride to save a whole step of a costly ingredient.
fn adjust_blends(edit search: Search) { search.round_neighbors(strides: [1, 4, 12], splits: 30) }

// If every stage needs the same dose, and it falls between two steps, then the silos have to hold
// different doses, and the stages have to blend them alike. Nothing shows that before rounding.
fn try_uniform_settings(edit search: Search) {
  search.round(feeder.uniform_settings(search.farm.stages.size, search.farm.equipment), splits: 100)
}

// A setting's unrounded cost says little if a batch has few steps, so where it's cheap to, this
// tries them all. The work for each grows about as the cube of the number of ingredients.
fn try_every_setting(edit search: Search) {
  most = 1_000_000 / max(search.farm.ingredients.size, 4).pow(3)
  if feeder.every_setting(search.farm.stages.size, search.farm.equipment, most) is some(all) {
    search.round(all, splits: 100)
  }
}

// If a least is a large part of a batch, the best recipes may be nothing like the mixes. So this
// chooses each silo's ingredients first, and then lists settings for each choice.
fn try_large_leasts(edit search: Search) {
  for choice in search.choices_of_ingredients(Beam { width: 16, depth: 40 }).first_items(16) {
    if choice.mix.cost >= search.cutoff { break }
    search.round_choice(choice, visits: 60, settings: 128, splits: 10)
    adjust_blends(edit search)
  }
}

// The best plan that's found with one ingredient at another price, if it costs less than this plan.
// `last` is the rival that was found at a lower price, if any.
pub fn rival_plan(plan: Plan, ingredient: Size, price: Price, last: Plan?) -> Plan? {
  claim if result is some(rival) { rival.farm == plan.farm.with_price(ingredient, price) }
  claim if plan.farm.is_small() and result is none {
    cost.is_floor(cost.spent(plan), plan.farm.with_price(ingredient, price))
  }

  if plan.farm.is_small() {
    pairing.cheapest_plan(plan.farm.with_price(ingredient, price), cost.per_piglet(plan))
  } else {
    search_for_rival(plan, ingredient, price, last)
  }
}

// This runs several times for each unused ingredient, so it does far less than the search for a
// plan. It starts near the plan, and skips the uniform settings and all the extra work for fixed
// doses and large leasts.
pub fn search_for_rival(plan: Plan, ingredient: Size, price: Price, last: Plan?) -> Plan? {
  claim if result is some(rival) { rival.farm == plan.farm.with_price(ingredient, price) }

  farm = plan.farm.with_price(ingredient, price)
  model = Model(farm)
  shares = to_shares(plan.draft.blends)
  var nearby = starts.making_room_for(farm, ingredient, shares)
  nearby.push_unique(shares)
  mixes = alternation.settle_all(model, nearby + starts.varied(farm, count: 8))

  to_beat = cost.per_piglet(plan)
  cutoff = just_below(F64(to_beat) / F64(cost.parts_per_krone(farm)) / model.cost_unit)

  // A longer search found these blends, and this one may not find them again.
  var known: List<List<Percent>> = [plan.draft.blends]
  if last is some(earlier) { known.push_unique(earlier.draft.blends) }

  var search = Search(farm, model, mixes, visits: 20, cutoff)
  try_promising_settings_briefly(edit search, known)
  try_every_setting(edit search)
  if search.best is none and farm.stages.any(stage => stage.barred.has(ingredient)) {
    // The settings near the mixes have just been tried, so none is visited.
    search = Search(farm, model, mixes, visits: 0, cutoff)
    try_keeping_barred(edit search, ingredient)
  }

  rival = try search.best
  if cost.per_piglet(rival) < to_beat { rival } else { none }
}

fn try_promising_settings_briefly(edit search: Search, known: List<List<Percent>>) {
  guesses = known + search.suiting_trickles_and_doses(Beam { width: 4, depth: 16 })
  search.round_guesses(guesses, splits: 30)
  for margin in [8, 2] { search.round_cheapest(settings: 2, splits: 10, margin) }
  for (settings, splits) in [(16, 10), (2, 100)] {
    search.round_cheapest(settings, splits)
    adjust_blends(edit search)
  }
}

// An ingredient that some stage bars needs quite other blends than the plan's, so before the search
// gives up, it looks at mixes that have to keep it.
fn try_keeping_barred(edit search: Search, ingredient: Size) {
  guesses = search.suiting_trickles_and_doses(Beam { width: 16, depth: 24 }, kept: ingredient)
  search.round_guesses(guesses, splits: 30)
  search.round_cheapest(settings: 1, splits: 100)
  adjust_blends(edit search)
}
