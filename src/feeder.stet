// Turns shares into blends that the feeder can be set to, and ranks those by their unrounded cost.
import parallel
import ./model { Mix, Model }
import ./plan { Percent }
import ./rounding

// Blends that the feeder can be set to, and the least that a plan with them could cost.
pub data Setting { blends: List<Percent>, cost: F64 }

// Starts from each mix's nearest setting, and keeps trying the neighbors of the cheapest one that
// it hasn't yet visited. Returns all that it tried, cheapest first.
pub fn settings_near(model: Model, mixes: [Mix], blend_step: Int, visits: Int) -> List<Setting> {
  var seen = Set<List<Percent>>(), visited = List<Setting>()
  var nearest = List<List<Percent>>()
  for mix in mixes { nearest.push(nearest_blends(mix.shares, blend_step)) }
  if mixes.min_by(mix => mix.cost) is some(best) {
    for shares in squeezed(best.shares) + nudged(best.shares, blend_step) {
      nearest.push(nearest_blends(shares, blend_step))
    }
  }

  var waiting = evaluate(model, nearest, edit seen)
  for _ in 0..visits {
    cheapest = waiting.find_min_by(setting => setting.cost) else break
    next = waiting.remove(cheapest)
    waiting.append(evaluate(model, neighbors(next.blends, blend_step), edit seen))
    visited.push(next)
  }

  // Costs that differ only by rounding errors are equal as F32s. The simpler setting then wins.
  (visited + waiting).sorted_by(
    setting => (F32(setting.cost), setting.blends.count(blend => blend != 100))
  )
}

// Every setting of the feeder, but for those that only swap the silos. Returns none if, with those,
// there are more than `most`.
pub fn every_setting(stages: Size, blend_step: Int, most: Int) -> List<List<Percent>>? {
  var settings: List<List<Percent>> = [[]]
  for _ in 0..stages {
    if settings.size * (100 / blend_step + 1) > most { return none }
    var longer = List<List<Percent>>()
    for blends in settings {
      for blend in 0..=100 by blend_step { longer.push(blends + [Percent(blend)]) }
    }

    settings = longer
  }

  settings.filter(blends => blends == silo_a_first(blends))
}

// The settings that give every stage the same blend.
pub fn uniform_settings(stages: Size, blend_step: Int) -> List<List<Percent>> {
  var settings = List<List<Percent>>()
  for from_b in 0..=50 by blend_step { settings.push(List.filled(stages, Percent(100 - from_b))) }
  settings
}

// The shares, drawn toward one silo or the other. With a stronger recipe in the far silo these
// often give the same feeds, but they round differently.
fn squeezed(shares: [F64]) -> List<List<F64>> {
  var variants = List<List<F64>>()
  for end in [0.0, 1.0] {
    for percent in 2..=50 by 2 {
      variants.push(shares.map(share => share + (end - share) * F64(percent) / 100.0))
    }
  }

  variants
}

// The shares, moved so that they all round down, or all up. If a silo's recipe can't get any
// stronger, the nearest blends may miss a limit.
fn nudged(shares: [F64], blend_step: Int) -> List<List<F64>> {
  reach = 0.499 * F64(blend_step) / 100.0
  [shares.map(share => share - reach), shares.map(share => share + reach)]
}

// Costs those of the candidates that haven't been seen before.
fn evaluate(
  model: Model,
  candidates: [List<Percent>],
  edit seen: Set<List<Percent>>,
) -> List<Setting> {
  unseen = candidates.map(silo_a_first).filter(blends => seen.add(blends))
  parallel.map(unseen, blends => setting_of(model, blends)).filter_map(setting => setting)
}

fn setting_of(model: Model, blends: List<Percent>) -> Setting? {
  Setting { blends, cost: (try model.best_recipes(rounding.to_shares(blends))).cost }
}

// Swapping the silos gives the same plan, so the one that the youngest piglets favor is called A.
pub fn silo_a_first(blends: List<Percent>) -> List<Percent> {
  swapped = blends.map(blend => Percent(100 - blend))
  if blends < swapped { swapped } else { blends }
}

pub fn nearest_blends(shares: [F64], blend_step: Int) -> List<Percent> {
  shares.map(share => {
    steps = (share * F64(100 / blend_step)).round().to_int() else panic("a share is from 0 to 1")
    Percent(steps * blend_step)
  })
}

// The blends with one stage moved up or down by `stride`.
pub fn neighbors(blends: List<Percent>, stride: Int) -> List<List<Percent>> {
  var found = List<List<Percent>>()
  for stage, blend in blends {
    for change in [-stride, stride] {
      var neighbor = blends
      neighbor[stage] = Percent.of(blend + change) else continue
      found.push(neighbor)
    }
  }

  found
}
