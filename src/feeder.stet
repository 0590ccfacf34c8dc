// Turns shares into blends that the feeder can be set to, and ranks those by their unrounded cost.
import parallel
import ./farm { Equipment }
import ./model { Mix, Model }
import ./plan { Percent }
import ./rounding

// Blends that the feeder can be set to, and the least that a plan with them could cost.
pub data Setting { blends: List<Percent>, cost: F64 }

// The settings that are found near these mixes, and that can give the fixed doses, cheapest first.
pub fn settings_near(
  model: Model,
  mixes: [Mix],
  equipment: Equipment,
  visits: Int,
) -> List<Setting> {
  best = mixes.min_by(mix => mix.cost) else return []
  var nearest = mixes.map(mix => nearest_blends(mix.shares, equipment))
  for shares in squeezed(best.shares) + nudged(best.shares, equipment.blend_step) {
    nearest.push(nearest_blends(shares, equipment))
  }

  // The way to a setting that gives the fixed doses may lead through some that don't.
  near = explore(model, nearest, equipment, visits, _ => true)
  if model.schedules.is_empty() { return near }

  starts = near.map(setting => setting.blends) + blends_for_schedules(model, best, equipment)
  explore(
    model,
    starts,
    equipment,
    visits,
    blends => model.schedules.all(schedule => schedule.allows(blends)),
  )
}

// Blends that give each schedule's doses, and as nearly as they can the mix's in the other stages.
fn blends_for_schedules(model: Model, mix: Mix, equipment: Equipment) -> List<List<Percent>> {
  model.schedules
    .flat_map(schedule => schedule.all_shares(every_blend(equipment), mix.fed(schedule.ingredient)))
    .map(shares => nearest_blends(shares, equipment))
}

// Keeps trying the neighbors of the cheapest setting that it hasn't yet visited, and passes over
// any that isn't allowed. Returns all that it tried, cheapest first.
fn explore(
  model: Model,
  starts: [List<Percent>],
  equipment: Equipment,
  visits: Int,
  is_allowed: fn([Percent]) -> Bool,
) -> List<Setting> {
  var seen = Set<List<Percent>>(), visited = List<Setting>()
  var waiting = evaluate(model, starts, edit seen, is_allowed)
  for _ in 0..visits {
    cheapest = waiting.find_min_by(setting => setting.cost) else break
    next = waiting.remove(cheapest)
    waiting.append(evaluate(model, neighbors(next.blends, equipment, 1), edit seen, is_allowed))
    visited.push(next)
  }

  // Costs that differ only by rounding errors are equal as F32s. The simpler setting then wins.
  (visited + waiting).sorted_by(
    setting => (F32(setting.cost), setting.blends.count(blend => blend != 100))
  )
}

// Every setting of the feeder, but for those that only swap the silos. Returns none if, with those,
// there are more than `most`.
pub fn every_setting(stages: Size, equipment: Equipment, most: Int) -> List<List<Percent>>? {
  choices = every_blend(equipment)
  var settings: List<List<Percent>> = [[]]
  for _ in 0..stages {
    if settings.size * choices.size > most { return none }
    var longer = List<List<Percent>>()
    for blends in settings {
      for blend in choices { longer.push(blends + [blend]) }
    }

    settings = longer
  }

  settings.filter(blends => blends == silo_a_first(blends))
}

// The settings that give every stage the same blend.
pub fn uniform_settings(stages: Size, equipment: Equipment) -> List<List<Percent>> {
  every_blend(equipment)
    .filter(from_b => from_b <= 50)
    .map(from_b => List.filled(stages, Percent(100 - from_b)))
}

fn every_blend(equipment: Equipment) -> List<Percent> {
  List.filled_by(101, blend => Percent(blend)).filter(blend => equipment.has_blend(blend))
}

// The shares, drawn toward one silo or the other. With a stronger recipe in the far silo these
// often give the same feeds, but they round differently.
fn squeezed(shares: [F64]) -> List<List<F64>> {
  var variants = List<List<F64>>()
  for end in [0.0, 1.0] {
    for percent in 2..=50 by 2 {
      variants.push(shares.map(share => share + (end - share) * F64(percent) / 100.0))
    }
  }

  variants
}

// The shares, moved so that they all round down, or all up. If a silo's recipe can't get any
// stronger, the nearest blends may miss a limit.
fn nudged(shares: [F64], blend_step: Int) -> List<List<F64>> {
  reach = 0.499 * F64(blend_step) / 100.0
  [shares.map(share => share - reach), shares.map(share => share + reach)]
}

// Costs those of the candidates that are allowed, and haven't been seen before.
fn evaluate(
  model: Model,
  candidates: [List<Percent>],
  edit seen: Set<List<Percent>>,
  is_allowed: fn([Percent]) -> Bool,
) -> List<Setting> {
  // A hold is on one silo, so then the two can't be swapped.
  unseen = candidates
    .map(blends => if model.holds.is_empty() { silo_a_first(blends) } else { blends })
    .filter(blends => is_allowed(blends) and seen.add(blends))
  parallel.map(unseen, blends => setting_of(model, blends)).filter_map(setting => setting)
}

fn setting_of(model: Model, blends: List<Percent>) -> Setting? {
  Setting { blends, cost: (try model.best_recipes(rounding.to_shares(blends))).cost }
}

// Swapping the silos gives the same plan, so the one that the youngest piglets favor is called A.
pub fn silo_a_first(blends: List<Percent>) -> List<Percent> {
  swapped = blends.map(blend => Percent(100 - blend))
  if blends < swapped { swapped } else { blends }
}

pub fn nearest_blends(shares: [F64], equipment: Equipment) -> List<Percent> {
  shares.map(share => {
    steps = (share * F64(100 / equipment.blend_step)).round().to_int()
      else panic("a share is from 0 to 1")
    blend = steps * equipment.blend_step
    (below, above) = (equipment.blend_at_most(blend), equipment.blend_at_least(blend))
    Percent(if 200.0 * share < F64(below + above) { below } else { above })
  })
}

// The blends with one stage moved up or down by this many blend steps, or further to pass a
// trickle.
pub fn neighbors(blends: List<Percent>, equipment: Equipment, steps: Int) -> List<List<Percent>> {
  stride = steps * equipment.blend_step
  var found = List<List<Percent>>()
  for stage, blend in blends {
    for change in [-stride, stride] {
      moved = Percent.of(blend + change) else continue
      var neighbor = blends
      neighbor[stage] = if change < 0 {
        equipment.blend_at_most(moved)
      } else {
        equipment.blend_at_least(moved)
      }

      found.push(neighbor)
    }
  }

  found
}
