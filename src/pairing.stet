// Finds the very cheapest plan for a small farm, by trying every pair of recipes in exact
// arithmetic.
//
// Once the recipes are chosen, the stages don't depend on each other, and each takes as little from
// the dearer silo as it can. So the blends needn't be searched.
part proofs/pairing

import ./cost { priced, spent, spent_in, spent_on }
import ./farm { Farm, Grams, Limit, Stage }
import ./feeder
import ./ladder { Ladder, is_rung }
import ./plan {
  Draft, Percent, Plan, Recipes, accept, fills_a_batch, held, is_within, keeps_the_rules, suits,
}

// The cheapest plan that costs less than `cutoff`, or at any cost if that's none.
pub fn cheapest_plan(farm: Farm, cutoff: i128?) -> Plan? {
  claim if result is some(plan) { plan.farm == farm and cost.is_floor(spent(plan), farm) }
  claim if result is some(plan) and cutoff is some(limit) { spent(plan) < limit }
  claim if result is none {
    every draft: Draft { is_ruled_out(farm, draft, cutoff) }
  }

  feeds = all_feeds(farm)
  var best = Best { plan: none, cutoff }

  // A single feed goes first, so that it wins a tie.
  for feed in feeds { best.try_pair(farm, feed, feed) }

  for at, cheap in feeds {
    invariant is_sound(best, farm, cutoff)
    invariant every done in 0..at {
      every dear in feeds { is_settled(farm, dear, feeds[done], best.cutoff) }
    }

    best.try_pairs(farm, feeds, cheap)
  }

  prove every draft: Draft { is_ruled_out(farm, draft, best.cutoff) } by {
    every_draft_is_a_pair(farm, feeds, draft, best.cutoff)
  }

  plan = try best.plan
  if feeder.silo_a_first(plan.draft.blends) == plan.draft.blends { return plan }
  swapped = plan.draft.swapped()
  proof swapping_changes_nothing(farm, plan.draft, swapped)
  accept(farm, swapped) else panic("no rule tells the silos apart")
}

// Whether the draft breaks a rule, or doesn't get under the cutoff.
pub spec fn is_ruled_out(farm: Farm, draft: Draft, cutoff: i128?) -> Bool {
  not keeps_the_rules(farm, draft) or (cutoff is some(limit) and spent_on(farm, draft) >= limit)
}

// A recipe, with the totals of its grams' prices and of each measure.
data Feed {
  recipe: List<Grams>,
  price: i128,
  contents: List<i128>,
  alone: i128,  // the exact cost per piglet, if it ate nothing else
}

spec fn is_feed_for(feed: Feed, farm: Farm) -> Bool {
  feed.recipe.size == farm.ingredients.size
    and feed.price == priced(feed.recipe, farm.ingredients)
    and feed.alone == 100 * feed.price * farm.stages.sum(stage => stage.feed.units)
    and feed.contents.size == farm.measures.size
    and every at, measure in farm.measures {
      feed.contents[at] == held(feed.recipe, measure.contents)
    }
}

fn Feed.new(farm: Farm, recipe: List<Grams>) -> Feed {
  require recipe.size == farm.ingredients.size
  claim result.recipe == recipe and is_feed_for(result, farm)

  price = cost.total_price(recipe, farm.ingredients)
  Feed {
    recipe,
    price,
    contents: farm.measures.map(measure => plan.total_content(recipe, measure.contents)),
    alone: 100 * price * farm.stages.sum(stage => stage.feed.units),
  }
}

spec fn has_every_feed(feeds: [Feed], farm: Farm) -> Bool {
  (every feed in feeds { is_feed_for(feed, farm) }) and every recipe: List<Grams> {
    if fills_a_batch(farm, recipe) {
      any feed in feeds { feed.recipe == recipe }
    }
  }
}

fn all_feeds(farm: Farm) -> List<Feed> {
  claim has_every_feed(result, farm)

  all_recipes(ladder.all_for(farm), farm.equipment.batch.units).map(recipe => Feed(farm, recipe))
}

spec fn shares_out(recipe: [Grams], ladders: [Ladder], total: Int) -> Bool {
  recipe.size == ladders.size
    and recipe.sum() == total
    and every at, grams in recipe { is_rung(ladders[at], grams) }
}

// Every way to make up this weight with a rung of each ladder.
fn all_recipes(ladders: [Ladder], total: Grams) -> List<List<Grams>> {
  claim every recipe in result { recipe.size == ladders.size }
  claim every recipe: List<Grams> {
    if shares_out(recipe, ladders, total) { result.has(recipe) }
  }

  last = ladders.last() else return if total == 0 { [[]] } else { [] }
  others = ladders[..ladders.size - 1]
  var recipes = List<List<Grams>>()
  for steps in 0..total / last.step + 1 {
    invariant every recipe: List<Grams> {
      if shares_out(recipe, ladders, total) and recipe[others.size] < steps * last.step {
        recipes.has(recipe)
      }
    }

    grams = Grams(steps * last.step)
    if last.has(grams) {
      recipes.append(all_recipes(others, total - grams).map(rest => rest + [grams]))
    }
  }

  recipes
}

// The cheapest plan so far, and the cost that another has to be under.
data Best {
  plan: Plan?,
  cutoff: i128?,
  hardest: Size = 0,  // the last stage that a pair couldn't feed, which is tried first
}

// Whether `best` is what it started as with this cutoff, or has a plan that's under it.
spec fn is_sound(best: Best, farm: Farm, cutoff: i128?) -> Bool {
  plan = best.plan else return best.cutoff == cutoff
  plan.farm == farm
    and best.cutoff is some(exact)
    and exact == spent(plan)
    and if cutoff is some(limit) { exact < limit } else { true }
}

// Whether `now` is unchanged, or has a cheaper plan.
spec fn follows(now: Best, before: Best, farm: Farm) -> Bool {
  (now.plan == before.plan and now.cutoff == before.cutoff)
    or (now.plan is not none and is_sound(now, farm, before.cutoff))
}

// Whether every blending of the two is ruled out. The pair may wait for its turn the other way
// round.
spec fn is_settled(farm: Farm, dear: Feed, cheap: Feed, cutoff: i128?) -> Bool {
  dear.price < cheap.price or every draft: Draft {
    if draft.recipes.a == dear.recipe and draft.recipes.b == cheap.recipe {
      is_ruled_out(farm, draft, cutoff)
    }
  }
}

fn Best.is_beaten_by(self, exact: i128) -> Bool {
  if @cutoff is some(limit) { exact < limit } else { true }
}

// Tries `cheap` with each feed that costs at least as much.
fn Best.try_pairs(edit self, farm: Farm, feeds: [Feed], cheap: Feed) {
  proved require is_feed_for(cheap, farm), every feed in feeds { is_feed_for(feed, farm) }
  claim follows(self, old self, farm)
  claim every dear in feeds { is_settled(farm, dear, cheap, @cutoff) }

  for at, dear in feeds {
    invariant every done in 0..at { is_settled(farm, feeds[done], cheap, @cutoff) }

    if dear.price >= cheap.price { @try_pair(farm, dear, cheap) }
  }
}

fn Best.try_pair(edit self, farm: Farm, dear: Feed, cheap: Feed) {
  proved require is_feed_for(dear, farm), is_feed_for(cheap, farm), dear.price >= cheap.price
  claim follows(self, old self, farm)
  claim is_settled(farm, dear, cheap, @cutoff)

  spec recipes = Recipes { a: dear.recipe, b: cheap.recipe }
  var blends = List<Percent>(), total = cheap.alone
  prove every draft: Draft {
    if draft.recipes == recipes and keeps_the_rules(farm, draft) { total <= spent_on(farm, draft) }
  } by {
    lower_blends_cost_less(farm, dear, cheap, blends, draft)
  }

  if not @is_beaten_by(total) { return }
  if farm.stages.get(@hardest) is some(stage) and lowest_blend(farm, stage, dear, cheap) is none {
    return
  }

  for at, stage in farm.stages {
    invariant blends.size == at and total == cost_with(farm, dear, cheap, blends)
    invariant @is_beaten_by(total) and @plan == old @plan and @cutoff == old @cutoff
    invariant every draft: Draft {
      if draft.recipes == recipes and keeps_the_rules(farm, draft) {
        total <= spent_on(farm, draft)
          and every done in 0..at { blends[done] <= draft.blends[done] }
      }
    }

    blend = lowest_blend(farm, stage, dear, cheap) else {
      @hardest = at
      return
    }

    blends.push(blend)
    total += (dear.price - cheap.price) * blend * stage.feed.units
    prove total == cost_with(farm, dear, cheap, blends)
    prove every draft: Draft {
      if draft.recipes == recipes and keeps_the_rules(farm, draft) {
        total <= spent_on(farm, draft)
      }
    } by {
      lower_blends_cost_less(farm, dear, cheap, blends, draft)
    }

    if not @is_beaten_by(total) { return }
  }

  draft = Draft { recipes: Recipes { a: dear.recipe, b: cheap.recipe }, blends }
  proof cost_with_every_blend(farm, dear, cheap, draft)
  @plan = accept(farm, draft) else panic("each blend suits its stage")
  @cutoff = total
}

// The least that the stage can draw from silo A.
fn lowest_blend(farm: Farm, stage: Stage, a: Feed, b: Feed) -> Percent? {
  proved require is_feed_for(a, farm), is_feed_for(b, farm)
  spec recipes = Recipes { a: a.recipe, b: b.recipe }
  claim every blend: Percent {
    if suits(farm, recipes, stage, blend) { result is some(lowest) and lowest <= blend }
  }

  var low = 0, high = 100
  for barred in stage.barred {
    if a.recipe[barred] > 0 { high = 0 }
    if b.recipe[barred] > 0 { low = 100 }
  }

  for limit in stage.limits {
    invariant every blend: Percent {
      if suits(farm, recipes, stage, blend) { low <= blend <= high }
    }

    (in_a, in_b) = (a.margin(farm, limit), b.margin(farm, limit))
    prove every blend: Percent {
      if is_within(farm, recipes, blend, limit) { blend * in_a + (100 - blend) * in_b >= 0 }
    }

    if in_a < 0 and in_b < 0 { return none }
    if in_a < 0 { high = min(high, most_of_poorer(in_a, in_b)) }
    if in_b < 0 { low = max(low, 100 - most_of_poorer(in_b, in_a)) }
    if low > high { return none }
  }

  lowest = farm.equipment.blend_at_least(low)
  if lowest <= high { Percent(lowest) } else { none }
}

// How far the feed is inside the limit. It's negative if the feed is past it.
fn Feed.margin(self, farm: Farm, limit: Limit) -> i128 {
  excess = @contents[limit.measure] - i128(limit.bound.units) * farm.equipment.batch.units
  if limit.side is :min { excess } else { -excess }
}

// The highest percentage of a feed that's past a limit which the other feed can make up for.
fn most_of_poorer(poorer: i128, richer: i128) -> Percent {
  require poorer < 0, richer >= 0
  claim every part: Percent {
    (part <= result) == (part * poorer + (100 - part) * richer >= 0)
  }

  Percent(100 * richer / (richer - poorer))
}
