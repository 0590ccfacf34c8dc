// Says whether any mixture of the ingredients could feed a stage, given a perfect scale.
import ./farm { Content, Farm, Limit, Stage }

// A mixture is any number of parts of each ingredient, so it may be as fine as you like.
pub spec fn can_feed(farm: Farm, stage: Stage, parts: [Int]) -> Bool {
  parts.size == farm.ingredients.size
    and (every part in parts { part >= 0 })
    and parts.sum() > 0
    and (every limit in stage.limits { is_within(farm, parts, limit) })
    and (every barred in stage.barred { parts.get(barred) == 0 })
    and every at, ingredient in farm.ingredients {
      if ingredient.weighing.most is some(most) {
        parts[at] * farm.equipment.batch.units <= most.units * parts.sum()
      }
    }
}

spec fn is_within(farm: Farm, parts: [Int], limit: Limit) -> Bool {
  measure = farm.measures.get(limit.measure) else return false
  match limit.side {
    :min => held(parts, measure.contents) >= limit.bound.units * parts.sum()
    :max => held(parts, measure.contents) <= limit.bound.units * parts.sum()
  }
}

spec fn held(parts: [Int], contents: [Content]) -> Int {
  range_list(0, min(parts.size, contents.size)).sum(at => parts[at] * contents[at].units)
}

pub spec fn cannot_be_fed(farm: Farm, stage: Stage) -> Bool {
  every parts: List<Int> { not can_feed(farm, stage, parts) }
}
