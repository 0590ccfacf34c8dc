// What the farmer tells us: the ingredients, the growth stages and the equipment.

// These ranges are far beyond any farm's, and let every total be worked out exactly in an i128.
pub type Kg = Decimal(3)
pub type Weight = Kg where 0 < it <= 100_000, "must be from 0.001 to 100000 kg"
pub type Amount = Kg where 0 <= it <= 100_000
pub type Grams = Int where 0 <= it <= 100_000_000  // A Kg's units are grams.
pub type KronerPerKg = Decimal(4)
pub type Price = KronerPerKg where 0 <= it <= 1_000_000
pub type Level = Decimal(6)
pub type Content = Level where -1_000_000_000 <= it <= 1_000_000_000

pub type BlendStep = Int where 1 <= it <= 100 and 100 % it == 0, "must divide 100"
pub type LeastShare = Int where 1 <= it <= 50, "must be from 1 to 50"

// How much of an ingredient one batch may have.
pub data Weighing {
  step: Weight? = none,  // if it's weighed by hand, and not in the mixer's steps
  least: Amount = 0,     // unless the batch has none of it
  most: Amount? = none,
}

pub data Ingredient { name: Text, price: Price, weighing: Weighing = Weighing {} }

// Something that a stage can limit, with each ingredient's content of it. It's either a nutrient,
// or one ingredient's percentage of the feed, of which that ingredient has 100 and the others 0.
pub data Measure { name: Text, contents: List<Content> }

pub type Side = min | max

pub data Limit {
  measure: Size,  // a position in the farm's measures
  side: Side,
  bound: Content,
  percent_of: Size? = none,  // the ingredient, if the limit is a min% or a max%
} where percent_of is none or 0 <= bound <= 100

pub data Stage {
  name: Text,
  feed: Weight,  // what one piglet eats during the stage
  limits: List<Limit> = [],
  barred: List<Size> = [],  // positions in the farm's ingredients
}

pub data Equipment {
  batch: Weight,
  step: Weight,
  blend_step: BlendStep,
  least_share: LeastShare = 1,  // the least percentage that a silo can give while it's running
} where batch.units % step.units == 0

pub data Farm {
  ingredients: List<Ingredient>,
  measures: List<Measure>,
  stages: List<Stage>,
  equipment: Equipment,
  has_weighing_columns: Bool = false,  // on the ingredients' sheet, even if they're blank
}
  where every measure in measures { measure.contents.size == ingredients.size },
    every stage in stages {
      every limit in stage.limits { limit.measure < measures.size }
    },
    every stage in stages {
      every barred in stage.barred { barred < ingredients.size }
    }

pub fn Equipment.steps_per_batch(self) -> Int {
  claim result * @step.units == @batch.units

  @batch.units / @step.units
}

// Whether the least share rules out any multiple of the blend step.
pub fn Equipment.can_stall(self) -> Bool { @least_share > @blend_step }

// The lowest blend that the feeder can be set to, from this percentage up.
pub fn Equipment.blend_at_least(self, percent: Int) -> Int {
  require 0 <= percent <= 100
  claim percent <= result <= 100 and can_blend(self, result)
  claim every skipped in percent..result { not can_blend(self, skipped) }

  if percent == 0 { return 0 }
  blend = max(percent, @least_share).round_up(@blend_step)
  if blend <= 100 - @least_share { blend } else { 100 }
}

// The highest, from this percentage down.
pub fn Equipment.blend_at_most(self, percent: Int) -> Int { 100 - @blend_at_least(100 - percent) }

// The farmer's rule for the percentage of a stage's feed that comes from silo A.
pub spec fn can_blend(equipment: Equipment, blend: Int) -> Bool {
  blend % equipment.blend_step == 0
    and (blend == 0 or blend >= equipment.least_share)
    and (100 - blend == 0 or 100 - blend >= equipment.least_share)
}

pub fn Equipment.has_blend(self, blend: Int) -> Bool {
  claim result == can_blend(self, blend)

  lesser = min(blend, 100 - blend)
  blend % @blend_step == 0 and (lesser == 0 or lesser >= @least_share)
}

// The largest weight that divides the mixer's step and every ingredient's.
pub fn Farm.common_step(self) -> Kg {
  var grams = @equipment.step.units
  for ingredient in @ingredients {
    if ingredient.weighing.step is some(step) { grams = grams.gcd(step.units) }
  }

  Kg.units(grams)
}

// The total weight of a group of ingredients that have the same step is a multiple of that. It's
// also what the others leave of a batch, so it's a multiple of whatever divides the batch and all
// of their steps.
pub fn Farm.usable_step(self, group: [Size]) -> Kg {
  require not group.is_empty()

  own = (@ingredients[group[0]].weighing.step else @equipment.step).units
  var left = @equipment.batch.units
  for at, other in @ingredients {
    if own % left == 0 { break }  // It stays that way, so a long sheet needn't be read to its end.
    if not group.has(at) {
      left = left.gcd((other.weighing.step else @equipment.step).units)
    }
  }

  Kg.units(own / own.gcd(left) * left)
}

// How far the ingredient's own content is inside the limit, in a Level's units.
pub fn Farm.spare(self, limit: Limit, ingredient: Size) -> Int {
  excess = @measures[limit.measure].contents[ingredient].units - limit.bound.units
  if limit.side is :min { excess } else { -excess }
}

// Least cost is promised on these farms. None of them has as many as 2,000 recipes.
pub fn Farm.is_small(self) -> Bool {
  steps = @equipment.batch.units / @common_step().units
  match @ingredients.size {
    0..=3 => steps <= 60
    4 => steps <= 20
    5 => steps <= 12
    else => false
  }
}

pub fn Farm.with_price(take self, ingredient: Size, price: Price) -> Farm {
  @ingredients[ingredient].price = price
  self
}
