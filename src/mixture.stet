// Says whether any mixture of the ingredients could feed a stage, given a perfect scale.
part proofs/mixture

import ./farm { Content, Farm, Grams, Limit, Stage }
import ./inequalities { Row, satisfies, solves }

// A mixture is any number of parts of each ingredient, so it may be as fine as you like.
pub spec fn can_feed(farm: Farm, stage: Stage, parts: [Int]) -> Bool {
  parts.size == farm.ingredients.size
    and (every part in parts { part >= 0 })
    and parts.sum() > 0
    and (every limit in stage.limits { is_within(farm, parts, limit) })
    and (every barred in stage.barred { parts.get(barred) == 0 })
    and every at, ingredient in farm.ingredients {
      if ingredient.weighing.most is some(most) {
        parts[at] * farm.equipment.batch.units <= most.units * parts.sum()
      }
    }
}

spec fn is_within(farm: Farm, parts: [Int], limit: Limit) -> Bool {
  measure = farm.measures.get(limit.measure) else return false
  match limit.side {
    :min => held(parts, measure.contents) >= limit.bound.units * parts.sum()
    :max => held(parts, measure.contents) <= limit.bound.units * parts.sum()
  }
}

spec fn held(parts: [Int], contents: [Content]) -> Int {
  range_list(0, min(parts.size, contents.size)).sum(at => parts[at] * contents[at].units)
}

pub spec fn cannot_be_fed(farm: Farm, stage: Stage) -> Bool {
  every parts: List<Int> { not can_feed(farm, stage, parts) }
}

// Floats won't do here, since a stage that can only just be fed may seem impossible in them.
pub fn is_impossible(farm: Farm, stage: Stage) -> Bool {
  require every limit in stage.limits { limit.measure < farm.measures.size }
  claim if result { cannot_be_fed(farm, stage) }

  inequalities.is_unsolvable(rows_for(farm, stage), farm.ingredients.size)
}

fn rows_for(farm: Farm, stage: Stage) -> List<Row> {
  require every limit in stage.limits { limit.measure < farm.measures.size }
  claim every row in result { row.size == farm.ingredients.size }
  claim every parts: List<Int> {
    if can_feed(farm, stage, parts) { solves(parts, result) }
  }

  var rows = stage.limits.map(limit => limit_row(farm, limit))
  for at, ingredient in farm.ingredients {
    if stage.barred.has(at) {
      rows.push(most_row(farm, at, 0))
    } else if ingredient.weighing.most is some(most) {
      rows.push(most_row(farm, at, most.units))
    }
  }

  rows
}

fn limit_row(farm: Farm, limit: Limit) -> Row {
  require limit.measure < farm.measures.size
  claim result.size == farm.ingredients.size
  claim every parts: List<Int> {
    if parts.size == result.size and is_within(farm, parts, limit) { satisfies(parts, result) }
  }

  row = List.filled_by(farm.ingredients.size, at => farm.spare(limit, at))
  prove every parts: List<Int> {
    if parts.size == row.size and is_within(farm, parts, limit) { satisfies(parts, row) }
  } by {
    spares_add_up(parts, farm.measures[limit.measure].contents, limit, row, row.size)
  }

  row
}

fn most_row(farm: Farm, ingredient: Size, most: Grams) -> Row {
  require ingredient < farm.ingredients.size
  claim result.size == farm.ingredients.size
  claim every parts: List<Int> {
    if parts.size == result.size
        and parts[ingredient] * farm.equipment.batch.units <= most * parts.sum() {
      satisfies(parts, result)
    }
  }

  var row = List.filled(farm.ingredients.size, Int(most))
  row[ingredient] -= farm.equipment.batch.units
  prove every parts: List<Int> {
    if parts.size == row.size
        and parts[ingredient] * farm.equipment.batch.units <= most * parts.sum() {
      satisfies(parts, row)
    }
  } by {
    room_adds_up(parts, ingredient, most, farm.equipment.batch.units, row, row.size)
  }

  row
}
