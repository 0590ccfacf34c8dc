// Says whether any mixture of the ingredients could keep to some restrictions, given a perfect
// scale.
part proofs/mixture

import ./farm { Amount, Content, Farm, Grams, Limit, Stage }
import ./inequalities { Row, satisfies, solves }

pub type Restriction = limit(Limit) | bar(ingredient: Size) | most(ingredient: Size, weight: Amount)

// All that a stage's feed would have to keep to, if the stage had a silo to itself.
pub fn restrictions_on(farm: Farm, stage: Stage) -> List<Restriction> {
  var restrictions = stage.limits.map(limit => Restriction.limit(limit))
  for ingredient in stage.barred { restrictions.push(:bar(ingredient)) }
  for at, ingredient in farm.ingredients {
    if ingredient.weighing.most is some(most) { restrictions.push(:most(at, most)) }
  }

  restrictions
}

// A mixture is any number of parts of each ingredient, so it may be as fine as you like.
pub spec fn keeps_all(farm: Farm, parts: [Int], restrictions: [Restriction]) -> Bool {
  parts.size == farm.ingredients.size
    and (every part in parts { part >= 0 })
    and parts.sum() > 0
    and every restriction in restrictions { keeps(farm, parts, restriction) }
}

spec fn keeps(farm: Farm, parts: [Int], restriction: Restriction) -> Bool {
  match restriction {
    :limit(limit) => is_within(farm, parts, limit)
    :bar(ingredient) => parts.get(ingredient) == 0
    :most(ingredient, most) => parts.get(ingredient) is some(part)
      and part * farm.equipment.batch.units <= most.units * parts.sum()
  }
}

spec fn is_within(farm: Farm, parts: [Int], limit: Limit) -> Bool {
  measure = farm.measures.get(limit.measure) else return false
  match limit.side {
    :min => held(parts, measure.contents) >= limit.bound.units * parts.sum()
    :max => held(parts, measure.contents) <= limit.bound.units * parts.sum()
  }
}

spec fn held(parts: [Int], contents: [Content]) -> Int {
  range_list(0, min(parts.size, contents.size)).sum(at => parts[at] * contents[at].units)
}

pub spec fn cannot_be_kept(farm: Farm, restrictions: [Restriction]) -> Bool {
  every parts: List<Int> { not keeps_all(farm, parts, restrictions) }
}

// Floats won't do here, since restrictions that can only just be kept may seem impossible in them.
pub fn is_impossible(farm: Farm, restrictions: [Restriction]) -> Bool {
  claim if result { cannot_be_kept(farm, restrictions) }

  rows = restrictions.map(restriction => row_for(farm, restriction))
  inequalities.is_unsolvable(rows, farm.ingredients.size)
}

fn row_for(farm: Farm, restriction: Restriction) -> Row {
  claim result.size == farm.ingredients.size
  claim every parts: List<Int> {
    if parts.size == result.size and keeps(farm, parts, restriction) { satisfies(parts, result) }
  }

  match restriction {
    :limit(limit) => limit_row(farm, limit)
    :bar(ingredient) => most_row(farm, ingredient, 0)
    :most(ingredient, most) => most_row(farm, ingredient, most.units)
  }
}

fn limit_row(farm: Farm, limit: Limit) -> Row {
  require limit.measure < farm.measures.size
  claim result.size == farm.ingredients.size
  claim every parts: List<Int> {
    if parts.size == result.size and is_within(farm, parts, limit) { satisfies(parts, result) }
  }

  row = List.filled_by(farm.ingredients.size, at => farm.spare(limit, at))
  prove every parts: List<Int> {
    if parts.size == row.size and is_within(farm, parts, limit) { satisfies(parts, row) }
  } by {
    spares_add_up(parts, farm.measures[limit.measure].contents, limit, row, row.size)
  }

  row
}

fn most_row(farm: Farm, ingredient: Size, most: Grams) -> Row {
  require ingredient < farm.ingredients.size
  claim result.size == farm.ingredients.size
  claim every parts: List<Int> {
    if parts.size == result.size
        and parts[ingredient] * farm.equipment.batch.units <= most * parts.sum() {
      satisfies(parts, result)
    }
  }

  var row = List.filled(farm.ingredients.size, Int(most))
  row[ingredient] -= farm.equipment.batch.units
  prove every parts: List<Int> {
    if parts.size == row.size
        and parts[ingredient] * farm.equipment.batch.units <= most * parts.sum() {
      satisfies(parts, row)
    }
  } by {
    room_adds_up(parts, ingredient, most, farm.equipment.batch.units, row, row.size)
  }

  row
}
