// Decides, in exact arithmetic, whether recipes and blends may be fed. The search works in floats
// and can only propose a Draft. What's printed is a Plan, which only this module can make.
import ./farm { Content, Farm, Grams, Kg, Level, Limit, Stage, can_blend }
import ./ladder { Ladder, can_weigh }

pub type Percent = Int where 0 <= it <= 100

// `unblended` is the blend that draws on that silo alone.
pub table Silo | title: Str | unblended: Percent {
  a            | "Silo A"   | 100
  b            | "Silo B"   | 0
}

// The weight of each ingredient in one batch for each silo.
pub data Recipes { a: List<Grams>, b: List<Grams> }

// A stage's blend is the percentage of its feed that comes from silo A.
pub data Draft { recipes: Recipes, blends: List<Percent> }

// The same feeds for every stage, with each recipe in the other silo.
pub fn Draft.swapped(self) -> Draft {
  Draft {
    recipes: Recipes { a: @recipes.b, b: @recipes.a },
    blends: @blends.map(blend => Percent(100 - blend)),
  }
}

pub type Plan { pub readonly farm: Farm, pub readonly draft: Draft }
  claim keeps_the_rules(@farm, @draft)

pub spec fn keeps_the_rules(farm: Farm, draft: Draft) -> Bool {
  fills_a_batch(farm, draft.recipes.a)
    and fills_a_batch(farm, draft.recipes.b)
    and draft.blends.size == farm.stages.size
    and every at, stage in farm.stages { suits(farm, draft.recipes, stage, draft.blends[at]) }
}

pub spec fn fills_a_batch(farm: Farm, recipe: [Grams]) -> Bool {
  recipe.size == farm.ingredients.size
    and recipe.sum() == farm.equipment.batch.units
    and every at, grams in recipe {
      can_weigh(farm.ingredients[at].weighing, farm.equipment, grams)
    }
}

pub spec fn suits(farm: Farm, recipes: Recipes, stage: Stage, blend: Percent) -> Bool {
  can_blend(farm.equipment, blend)
    and (every limit in stage.limits { is_within(farm, recipes, blend, limit) })
    and every barred in stage.barred {
      (blend == 0 or recipes.a.get(barred) == 0) and (blend == 100 or recipes.b.get(barred) == 0)
    }
}

// The feed's level is the mean of its ingredients' contents, by weight. Both sides of the
// comparison are multiplied by the grams in 100 batches, so that nothing is divided.
pub spec fn is_within(farm: Farm, recipes: Recipes, blend: Percent, limit: Limit) -> Bool {
  measure = farm.measures.get(limit.measure) else return false
  fed = blend * held(recipes.a, measure.contents)
    + (100 - blend) * held(recipes.b, measure.contents)
  bound = limit.bound.units * 100 * farm.equipment.batch.units
  match limit.side {
    :min => fed >= bound
    :max => fed <= bound
  }
}

pub spec fn held(recipe: [Grams], contents: [Content]) -> Int {
  range_list(0, min(recipe.size, contents.size)).sum(at => recipe[at] * contents[at].units)
}

// Returns none if the draft breaks a rule.
pub fn accept(farm: Farm, draft: Draft) -> Plan? {
  claim (result is not none) == keeps_the_rules(farm, draft)
  claim if result is some(plan) { plan.farm == farm and plan.draft == draft }

  if not is_one_batch(farm, draft.recipes.a) or not is_one_batch(farm, draft.recipes.b) {
    return none
  }

  if draft.blends.size != farm.stages.size { return none }
  for stage, blend in draft.blends {
    if not can_feed(farm, draft.recipes, stage, blend) { return none }
  }

  Plan { farm, draft }
}

fn is_one_batch(farm: Farm, recipe: [Grams]) -> Bool {
  claim result == fills_a_batch(farm, recipe)

  if recipe.size != farm.ingredients.size { return false }
  for at, ingredient in farm.ingredients {
    if not Ladder(ingredient.weighing, farm.equipment).has(recipe[at]) { return false }
  }

  recipe.sum() == farm.equipment.batch.units
}

// Whether this blend of the two recipes may be fed to the stage at this position.
fn can_feed(farm: Farm, recipes: Recipes, stage: Size, blend: Percent) -> Bool {
  require stage < farm.stages.size
  require recipes.a.size == farm.ingredients.size, recipes.b.size == farm.ingredients.size
  claim result == suits(farm, recipes, farm.stages[stage], blend)

  farm.equipment.has_blend(blend)
    and farm.stages[stage].barred.all(barred => recipes.blended_grams(barred, blend) == 0)
    and farm.stages[stage].limits.all(limit => meets(farm, recipes, blend, limit))
}

fn meets(farm: Farm, recipes: Recipes, blend: Percent, limit: Limit) -> Bool {
  require limit.measure < farm.measures.size
  require recipes.a.size == farm.ingredients.size, recipes.b.size == farm.ingredients.size
  claim result == is_within(farm, recipes, blend, limit)

  fed = recipes.blended_content(farm.measures[limit.measure].contents, blend)
  bound = i128(limit.bound.units) * 100 * farm.equipment.batch.units
  if limit.side is :min { fed >= bound } else { fed <= bound }
}

// The grams of one ingredient in 100 batches of blended feed.
pub fn Recipes.blended_grams(self, ingredient: Size, blend: Percent) -> Int {
  blend * @a[ingredient] + (100 - blend) * @b[ingredient]
}

// The contents of all the grams in 100 batches of blended feed, added up.
fn Recipes.blended_content(self, contents: [Content], blend: Percent) -> i128 {
  total_content(@a, contents) * blend + total_content(@b, contents) * (100 - blend)
}

pub fn total_content(recipe: [Grams], contents: [Content]) -> i128 {
  require recipe.size == contents.size
  claim result == held(recipe, contents)

  var total: i128 = 0
  for at, grams in recipe { total += i128(grams) * contents[at].units }
  total
}

pub fn Plan.recipe(self, silo: Silo) -> [Grams] {
  claim result == if silo is :a { @draft.recipes.a } else { @draft.recipes.b }

  match silo {
    :a => @draft.recipes.a
    :b => @draft.recipes.b
  }
}

// How much of a stage's feed comes from this silo.
pub fn Plan.drawn(self, stage: Size, silo: Silo) -> Percent {
  claim result == if silo is :a { @draft.blends[stage] } else { 100 - @draft.blends[stage] }

  match silo {
    :a => @draft.blends[stage]
    :b => 100 - @draft.blends[stage]
  }
}

// The mean content of a stage's feed, times the grams in 100 batches.
spec fn fed_in(plan: Plan, stage: Size, measure: Size) -> Int {
  contents = plan.farm.measures.get(measure)?.contents else return 0
  blend = plan.draft.blends.get(stage) else return 0
  blend * held(plan.draft.recipes.a, contents)
    + (100 - blend) * held(plan.draft.recipes.b, contents)
}

// How much of a measure there is in a stage's feed, rounded to be shown.
pub fn Plan.level(self, stage: Size, measure: Size, places: Int) -> Level {
  require 0 <= places <= Level.places
  spec last_digit = Int(10).power(Level.places - places)
  spec grams = 100 * @farm.equipment.batch.units
  claim result.units % last_digit == 0
  claim 2 * (result.units * grams - fed_in(self, stage, measure)).abs() <= last_digit * grams

  // A level is never shown past a limit, so long as it's shown to as many places as that has.
  claim every limit in @farm.stages[stage].limits {
    if limit.measure == measure and limit.bound.units % last_digit == 0 {
      if limit.side is :min { result >= limit.bound } else { result <= limit.bound }
    }
  }

  fed = @draft.recipes.blended_content(@farm.measures[measure].contents, @draft.blends[stage])
  unit = Int(10).pow(Level.places - places)
  count = fed.div_round(100 * @farm.equipment.batch.units * unit, :half_up)
    else panic("a batch weighs something")
  prove every limit in @farm.stages[stage].limits {
    if limit.measure == measure and limit.bound.units % unit == 0 {
      if limit.side is :min {
        count * unit >= limit.bound.units
      } else {
        count * unit <= limit.bound.units
      }
    }
  } by {
    rounding_passes_no_bound(fed, grams, unit, count, limit.bound.units)
  }

  Level.units(Int(count) * unit)
}

proof fn rounding_passes_no_bound(fed: Int, grams: Int, unit: Int, count: Int, bound: Int) {
  require grams > 0, unit > 0, bound % unit == 0
  require 2 * (count * unit * grams - fed).abs() <= unit * grams
  claim if fed >= bound * grams { count * unit >= bound }
  claim if fed <= bound * grams { count * unit <= bound }
}

// Whether some stage draws on a silo that holds the ingredient.
pub spec fn uses_ingredient(draft: Draft, ingredient: Size) -> Bool {
  any blend in draft.blends {
    (blend > 0 and (draft.recipes.a.get(ingredient) else 0) > 0)
      or (blend < 100 and (draft.recipes.b.get(ingredient) else 0) > 0)
  }
}

spec fn eaten_in(plan: Plan, at: Int, ingredient: Size) -> Int {
  stage = plan.farm.stages.get(at) else return 0
  blend = plan.draft.blends.get(at) else return 0
  from_a = blend * (plan.draft.recipes.a.get(ingredient) else 0)
  from_b = (100 - blend) * (plan.draft.recipes.b.get(ingredient) else 0)
  stage.feed.units * (from_a + from_b)
}

// The grams of an ingredient that one piglet eats, times the grams in 100 batches.
pub fn Plan.eaten(self, ingredient: Size) -> i128 {
  require ingredient < @farm.ingredients.size
  claim result == range_list(0, @farm.stages.size).sum(stage => eaten_in(self, stage, ingredient))
  claim result >= 0 and (result > 0) == uses_ingredient(@draft, ingredient)

  var total: i128 = 0
  for at, stage in @farm.stages {
    total += i128(stage.feed.units) * @draft.recipes.blended_grams(ingredient, @draft.blends[at])
  }

  total
}

// What to weigh out of each ingredient for one batch.
pub fn Plan.weights(self, silo: Silo) -> List<Kg> {
  claim result.size == @farm.ingredients.size
  claim every at, weight in result {
    weight.units == @recipe(silo)[at]
      and can_weigh(@farm.ingredients[at].weighing, @farm.equipment, weight.units)
  }

  claim result.sum(weight => weight.units) == @farm.equipment.batch.units

  @recipe(silo).map(grams => Kg.units(grams))
}

// The harm that a bar is there to prevent, in terms of what the farmer weighs and feeds.
pub proof fn no_piglet_eats_what_is_barred(plan: Plan, stage: Size, silo: Silo, ingredient: Size) {
  require stage < plan.farm.stages.size, plan.farm.stages[stage].barred.has(ingredient)

  claim plan.drawn(stage, silo) == 0 or plan.weights(silo)[ingredient] == 0
}

// The harm that a most is there to prevent: a silo with so much oil that it won't flow.
pub proof fn no_silo_has_too_much(plan: Plan, silo: Silo, ingredient: Size, most: Kg) {
  require plan.farm.ingredients.get(ingredient)?.weighing.most is some(given) and given == most

  claim plan.weights(silo)[ingredient] <= most
}

// The harm that a least share is there to prevent: an auger that runs so slowly that it stalls.
pub proof fn no_silo_gives_a_trickle(plan: Plan, stage: Size, silo: Silo) {
  require stage < plan.farm.stages.size

  claim not (0 < plan.drawn(stage, silo) < plan.farm.equipment.least_share)
}
