// Looks for the cheapest plan: it settles each start, lists the feeder's settings near the best
// results, and rounds recipes for the most promising of those.
import parallel
import ./alternation
import ./cost
import ./farm { Farm, Price }
import ./model { Mix, Model }
import ./plan { Percent, Plan }
import ./rounding { Rounded, just_below, to_shares }
import ./starts

// How hard to look. It's counted in work and not in time, so that every machine gives the same
// plan.
data Effort {
  starts: Size,  // how many starts are drawn at random
  visits: Int,   // how many settings have their neighbors tried
  passes: List<Pass>,
}

// One pass of rounding over the most promising settings.
data Pass { settings: Size, splits_per_ingredient: Int, margin: Int = 0 }

const full_effort = Effort {
  starts: 120,
  visits: 60,
  passes: [
    Pass { settings: 8, splits_per_ingredient: 30, margin: 32 },
    Pass { settings: 8, splits_per_ingredient: 30, margin: 8 },
    Pass { settings: 8, splits_per_ingredient: 30, margin: 2 },
    Pass { settings: 200, splits_per_ingredient: 10 },
    Pass { settings: 16, splits_per_ingredient: 100 },
    Pass { settings: 4, splits_per_ingredient: 400 },
  ],
}

// A rival is looked for several times for each unused ingredient.
const rival_effort = Effort {
  starts: 8,
  visits: 20,
  passes: [
    Pass { settings: 2, splits_per_ingredient: 10, margin: 8 },
    Pass { settings: 2, splits_per_ingredient: 10, margin: 2 },
    Pass { settings: 32, splits_per_ingredient: 10 },
    Pass { settings: 2, splits_per_ingredient: 100 },
  ],
}

// In blend steps. It can take a long move to save a whole step of a costly ingredient.
const adjusting_strides = [1, 4, 12]
const adjusting_splits_per_ingredient = 30

// This many settings are rounded at once, and then the cutoff is lowered.
const wave_size = 8

// Blends that the feeder can be set to, and the least that a plan with them could cost.
data Setting { blends: List<Percent>, cost: F64 }

// Returns none if no plan was found, which doesn't show that there's none.
pub fn cheapest_plan(farm: Farm) -> Plan? {
  model = Model(farm)
  round_cheapest(farm, model, unrounded_mixes(farm, model), F64.infinity(), full_effort)
}

// Where the alternation ends up from each of many starts.
pub fn unrounded_mixes(farm: Farm, model: Model) -> List<Mix> {
  mixes = settle_all(model, starts.varied(farm, full_effort.starts))
  best = mixes.min_by(mix => mix.cost) else return []

  var roomier = List<List<F64>>()
  for ingredient in 0..farm.ingredients.size {
    for start in starts.making_room_for(farm, ingredient, best.shares) {
      roomier.push_unique(start)
    }
  }

  mixes + settle_all(model, roomier)
}

// The best plan that's found with one ingredient at another price, if it costs less than this plan.
pub fn rival_plan(plan: Plan, ingredient: Size, price: Price) -> Plan? {
  farm = plan.farm.with_price(ingredient, price)
  model = Model(farm)
  shares = to_shares(plan.draft.blends)
  var nearby = starts.making_room_for(farm, ingredient, shares)
  nearby.push_unique(shares)
  mixes = settle_all(model, nearby + starts.varied(farm, rival_effort.starts))

  to_beat = cost.per_piglet(plan)
  cutoff = F64(to_beat) / F64(cost.parts_per_krone(farm)) / model.cost_unit
  rival = try round_cheapest(farm, model, mixes, just_below(cutoff), rival_effort)
  if cost.per_piglet(rival) < to_beat { rival } else { none }
}

fn settle_all(model: Model, all_starts: [List<F64>]) -> List<Mix> {
  parallel.map(all_starts, start => alternation.settle(model, start)).filter_map(mix => mix)
}

fn round_cheapest(farm: Farm, model: Model, mixes: [Mix], cutoff: F64, effort: Effort) -> Plan? {
  settings = settings_near(model, mixes, farm.equipment.blend_step, effort.visits)
  var best = Best { plan: none, cutoff }
  for pass in effort.passes {
    var chosen = List<List<Percent>>()
    if best.plan is some(plan) { chosen.push(plan.draft.blends) }
    for setting in settings {
      if chosen.size < pass.settings and setting.cost < best.cutoff {
        chosen.push_unique(setting.blends)
      }
    }

    best.try_rounding(farm, model, chosen, pass.splits_per_ingredient, pass.margin)
    if pass.margin == 0 { best.adjust_blends(farm, model) }
  }

  best.plan
}

// The cheapest plan so far, and the cost that another has to be under.
data Best { plan: Plan?, cutoff: F64 }

fn Best.try_rounding(
  edit self,
  farm: Farm,
  model: Model,
  candidates: [List<Percent>],
  splits_per_ingredient: Int,
  margin: Int = 0,
) {
  splits = splits_per_ingredient * farm.ingredients.size
  for wave in candidates.chunks(wave_size) {
    for found in parallel.map(
      wave,
      blends => rounding.round(farm, model, blends, @cutoff, splits, margin),
    ) {
      if found is some(rounded) and rounded.cost < @cutoff {
        @plan = rounded.plan
        @cutoff = just_below(rounded.cost)
      }
    }
  }
}

// Coarse steps leave some nutrients to spare, which other blends may make use of. So this moves one
// blend at a time, and rounds again, for as long as that pays.
fn Best.adjust_blends(edit self, farm: Farm, model: Model) {
  while @plan is some(plan) {
    before = @cutoff
    nearby = adjusting_strides
      .flat_map(steps => neighbors(plan.draft.blends, steps * farm.equipment.blend_step))
      .map(silo_a_first)
    @try_rounding(farm, model, nearby, adjusting_splits_per_ingredient)
    if @cutoff == before { return }
  }
}

// Starts from each mix's nearest setting, and keeps trying the neighbors of the cheapest one that
// it hasn't yet visited. Returns all that it tried, cheapest first.
fn settings_near(model: Model, mixes: [Mix], blend_step: Int, visits: Int) -> List<Setting> {
  var seen = Set<List<Percent>>(), visited = List<Setting>()
  var nearest = List<List<Percent>>()
  for mix in mixes { nearest.push(nearest_blends(mix.shares, blend_step)) }
  if mixes.min_by(mix => mix.cost) is some(best) {
    for shares in squeezed(best.shares) { nearest.push(nearest_blends(shares, blend_step)) }
  }

  var waiting = evaluate(model, nearest, edit seen)
  for _ in 0..visits {
    cheapest = waiting.find_min_by(setting => setting.cost) else break
    next = waiting.remove(cheapest)
    waiting.append(evaluate(model, neighbors(next.blends, blend_step), edit seen))
    visited.push(next)
  }

  // Costs that differ only by rounding errors are equal as F32s. The simpler setting then wins.
  (visited + waiting).sorted_by(
    setting => (F32(setting.cost), setting.blends.count(blend => blend != 100))
  )
}

// The shares, drawn toward one silo or the other. With a stronger recipe in the far silo these
// often give the same feeds, but they round differently.
fn squeezed(shares: [F64]) -> List<List<F64>> {
  var variants = List<List<F64>>()
  for end in [0.0, 1.0] {
    for percent in 2..=50 by 2 {
      variants.push(shares.map(share => share + (end - share) * F64(percent) / 100.0))
    }
  }

  variants
}

// Costs those of the candidates that haven't been seen before.
fn evaluate(
  model: Model,
  candidates: [List<Percent>],
  edit seen: Set<List<Percent>>,
) -> List<Setting> {
  unseen = candidates.map(silo_a_first).filter(blends => seen.add(blends))
  parallel.map(unseen, blends => setting_of(model, blends)).filter_map(setting => setting)
}

fn setting_of(model: Model, blends: List<Percent>) -> Setting? {
  Setting { blends, cost: (try model.best_recipes(to_shares(blends))).cost }
}

// Swapping the silos gives the same plan, so the one that the youngest piglets favor is called A.
fn silo_a_first(blends: List<Percent>) -> List<Percent> {
  swapped = blends.map(blend => Percent(100 - blend))
  if blends < swapped { swapped } else { blends }
}

fn nearest_blends(shares: [F64], blend_step: Int) -> List<Percent> {
  shares.map(share => {
    steps = (share * F64(100 / blend_step)).round().to_int() else panic("a share is from 0 to 1")
    Percent(steps * blend_step)
  })
}

// The blends with one stage moved by one step.
fn neighbors(blends: List<Percent>, blend_step: Int) -> List<List<Percent>> {
  var found = List<List<Percent>>()
  for stage, blend in blends {
    for change in [-blend_step, blend_step] {
      var neighbor = blends
      neighbor[stage] = Percent.of(blend + change) else continue
      found.push(neighbor)
    }
  }

  found
}
