// An ingredient's fixed doses, where they differ from stage to stage.
//
// Its weights in the two silos then decide those stages' blends, and few pairs of weights give
// blends that the feeder can be set to. Nothing leads to those from the unrounded shares, so this
// works them out exactly.
import ./farm { Farm, Grams, Stage }
import ./ladder { Ladder }
import ./plan { Percent }

// A dose is the grams in 100 batches of a stage's feed, or none if the stage doesn't fix it.
// `richest` and `poorest` are stages with the largest and the smallest.
pub type Schedule {
  pub readonly ingredient: Size,
  ladder: Ladder,
  doses: List<Int?>,
  richest: Dose,
  poorest: Dose,
} where richest.grams > poorest.grams

data Dose { stage: Size, grams: Int }

// The ingredient's weight in each silo.
pub data Weights { a: Grams, b: Grams } where a != b

// Returns none unless two stages fix different doses.
pub fn Schedule.of(farm: Farm, ingredient: Size, ladder: Ladder) -> Schedule? {
  doses = farm.stages.map(stage => fixed_dose(stage, ingredient, ladder.batch))
  var fixed = List<Dose>()
  for stage, dose in doses {
    if dose is some(grams) { fixed.push(Dose { stage, grams }) }
  }

  richest = try fixed.max_by(dose => dose.grams)
  poorest = try fixed.min_by(dose => dose.grams)
  if richest.grams == poorest.grams { return none }
  Schedule { ingredient, ladder, doses, richest, poorest }
}

// A bar fixes a dose of 0. If a dose isn't a whole number there's no plan, so rounding does no
// harm.
fn fixed_dose(stage: Stage, ingredient: Size, batch: Grams) -> Int? {
  if stage.barred.has(ingredient) { return 0 }
  limits = stage.limits.filter(limit => limit.percent_of == ingredient)
  low = try limits.first_where(limit => limit.side is :min)
  high = try limits.first_where(limit => limit.side is :max)
  if low.bound == high.bound { low.bound.units * batch / 1_000_000 } else { none }
}

// The weights that give the largest dose and the smallest at these blends, if they can be weighed.
fn Schedule.weights_at(self, richest: Percent, poorest: Percent) -> Weights? {
  difference = try exact_quotient(@richest.grams - @poorest.grams, richest - poorest)
  b = try Grams.of(try exact_quotient(@poorest.grams - poorest * difference, 100))
  a = try Grams.of(b + difference)
  if @ladder.has(a) and @ladder.has(b) { Weights { a, b } } else { none }
}

fn exact_quotient(number: Int, divisor: Int) -> Int? {
  if divisor != 0 and number % divisor == 0 { number / divisor } else { none }
}

// Whether some weights give every fixed dose at these blends.
pub fn Schedule.allows(self, blends: [Percent]) -> Bool {
  weights = @weights_at(blends[@richest.stage], blends[@poorest.stage]) else return false
  for stage, blend in blends {
    if @doses[stage] is some(grams) and grams != blend * weights.a + (100 - blend) * weights.b {
      return false
    }
  }

  true
}

// For each pair of weights that gives the largest and smallest doses at two of the `choices` of
// blend, the shares that give every stage its dose. A stage that fixes none gets its `wanted`
// fraction of the ingredient, as nearly as it can.
pub fn Schedule.all_shares(self, choices: [Percent], wanted: [F64]) -> List<List<F64>> {
  var found = List<List<F64>>()
  for richest in choices {
    for poorest in choices {
      if poorest >= richest { continue }  // That would only swap the silos.
      weights = @weights_at(richest, poorest) else continue
      found.push(List.filled_by(@doses.size, stage => {
        grams =
          @doses[stage].map(dose => F64(dose) / 100.0) else (wanted[stage] * F64(@ladder.batch))
        ((grams - F64(weights.b)) / F64(weights.a - weights.b)).clamp(0.0, 1.0)
      }))
    }
  }

  found
}
