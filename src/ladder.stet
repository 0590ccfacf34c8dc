// The weights that a recipe may have of one ingredient.
import ./farm { Equipment, Farm, Grams, Weighing }

// Its rungs are 0, and the multiples of `step` from `least` to `most`.
pub data Ladder { step: Int, least: Grams, most: Grams, batch: Grams }
  where step > 0, most <= batch, batch > 0

// The farmer's rule for one weight on a mixing sheet.
pub spec fn can_weigh(weighing: Weighing, equipment: Equipment, grams: Int) -> Bool {
  0 <= grams <= equipment.batch.units
    and grams % (weighing.step else equipment.step).units == 0
    and (grams == 0 or grams >= weighing.least.units)
    and if weighing.most is some(most) { grams <= most.units } else { true }
}

pub fn Ladder.new(weighing: Weighing, equipment: Equipment) -> Ladder {
  claim result.batch == equipment.batch.units
  claim every grams: Int {
    is_rung(result, grams) == can_weigh(weighing, equipment, grams)
  }

  Ladder {
    step: (weighing.step else equipment.step).units,
    least: weighing.least.units,
    most: min((weighing.most else equipment.batch).units, equipment.batch.units),
    batch: equipment.batch.units,
  }
}

// A ladder for each ingredient.
pub fn all_for(farm: Farm) -> List<Ladder> {
  claim result.size == farm.ingredients.size
  claim every at, ingredient in farm.ingredients {
    every grams: Int {
      is_rung(result[at], grams) == can_weigh(ingredient.weighing, farm.equipment, grams)
    }
  }

  farm.ingredients.map(ingredient => Ladder(ingredient.weighing, farm.equipment))
}

pub spec fn is_rung(ladder: Ladder, grams: Int) -> Bool {
  grams == 0 or (grams % ladder.step == 0 and ladder.least <= grams <= ladder.most)
}

pub fn Ladder.has(self, grams: Grams) -> Bool {
  claim result == is_rung(self, grams)

  grams == 0 or (@least <= grams <= @most and grams % @step == 0)
}

// The heaviest rung that's no more than this.
pub fn Ladder.at_most(self, grams: Grams) -> Grams {
  claim result <= grams and is_rung(self, result)
  claim every other in result + 1..grams + 1 { not is_rung(self, other) }

  rung = min(grams, @most).round_down(@step)
  if rung >= @least { rung } else { 0 }
}

// The lightest rung that's more than this.
pub fn Ladder.above(self, grams: Grams) -> Grams? {
  claim if result is some(rung) { rung > grams and is_rung(self, rung) }
  claim every other: Int {
    if other > grams and is_rung(self, other) { result is some(rung) and rung <= other }
  }

  rung = max(grams + 1, @least).round_up(@step)
  if rung <= @most { Grams(rung) } else { none }
}

pub fn Ladder.heaviest(self) -> Grams { @at_most(@most) }

// The search works in fractions of a batch.
pub fn Ladder.fraction(self, grams: Grams) -> F64 { F64(grams) / F64(@batch) }

// The rung that's nearest to a fraction of a batch.
pub fn Ladder.nearest(self, fraction: F64) -> Grams {
  grams = fraction * F64(@batch)
  below = @at_most(grams.to_int_clamped(0, @batch))
  above = @above(below) else return below
  if grams - F64(below) < F64(above) - grams { below } else { above }
}

// Two rungs with none between them.
pub data Gap { below: Grams, above: Grams }

// The gap that a fraction of a batch is in, unless it's no more than this part of it from a rung.
// The solver may leave a fraction a trace outside the batch.
pub fn Ladder.gap_around(self, fraction: F64, tolerance: F64) -> Gap? {
  grams = fraction * F64(@batch)
  below = @at_most(grams.to_int_clamped(0, @batch))
  above = try @above(below)
  distance = min(grams - F64(below), F64(above) - grams)
  if distance > tolerance * F64(above - below) { Gap { below, above } } else { none }
}
