// Finds how far each unused ingredient's price must fall before it's worth buying.
//
// A linear program's reduced costs would be quicker, but they know nothing of weighing steps, or of
// the other blends that would let a barred ingredient in. So this plans again at lower prices.
import parallel
import ./advice { Advice, Quote, is_highest, quoted_units }
import ./cost
import ./farm { Farm, KronerPerKg, Price }
import ./plan { Plan, accept }
import ./planner

const price_step: KronerPerKg = 0.01

// Planning again can also turn up a plan that's cheaper at today's prices.
type Finding = quote(Quote) | better(Plan)

// The advice may be about a cheaper plan than the one that's given.
pub fn advise(take plan: Plan) -> Advice {
  claim result.plan.farm == (old plan).farm
  claim cost.spent(result.plan) <= cost.spent(old plan)
  claim if result.plan.farm.is_small() {
    every quote in result.quotes { is_highest(quote, result.plan) }
  }

  var earlier = List<Quote>()
  loop {
    var quotes = List<Quote>(), better = List<Plan>()
    for finding in parallel.map(
      advice.left_out(plan),
      ingredient => appraise(plan, ingredient, earlier),
    ) {
      match finding {
        :quote(quote) => quotes.push(quote)
        :better(found) => better.push(found)
      }
    }

    plan = better.min_by(found => cost.per_piglet(found)) else return Advice(plan, quotes)
    earlier = quotes
  }
}

// Starts with the ingredient free. Each rival stays cheaper up to some price, and the next search
// is just above that. This is Newton's method, so it takes few rounds. It takes fewer if one of the
// `earlier` quotes, which were against a dearer plan, has a rival that can beat this one too.
fn appraise(plan: Plan, ingredient: Size, earlier: [Quote]) -> Finding {
  claim if result is :better(found) {
    found.farm == plan.farm and cost.spent(found) < cost.spent(plan)
  }

  claim if result is :quote(quote) and plan.farm.is_small() { is_highest(quote, plan) }

  var quote = Quote { ingredient, rival: none }, trial = KronerPerKg(0)
  var reused = earlier
    .first_where(each => each.ingredient == ingredient)?.rival
    .map(rival => repriced(rival, ingredient, 0))
  if reused is some(rival) and cost.per_piglet(rival) >= cost.per_piglet(plan) { reused = none }
  while trial < plan.farm.ingredients[ingredient].price {
    // The trial price is always one øre above the quote, so no price in between is skipped.
    invariant trial.units == quoted_units(quote) + 100
    invariant trial.units % 100 == 0
    invariant if reused is some(rival) { rival.farm.ingredients[ingredient].price == 0 }

    rival = (reused.take() else planner.rival_plan(plan, ingredient, trial, quote.rival)) else {
      proof advice.no_rival_just_above(quote, plan, plan.farm.with_price(ingredient, trial))
      break
    }

    today = moved_to(plan.farm, rival)
    if cost.per_piglet(today) < cost.per_piglet(plan) { return :better(today) }

    price = last_cheaper_price(rival, plan, ingredient)
    quote.rival = repriced(rival, ingredient, price)
    trial = price + price_step
  }

  :quote(quote)
}

// The highest price, in whole price steps, at which the rival still costs less than the plan.
fn last_cheaper_price(rival: Plan, plan: Plan, ingredient: Size) -> Price {
  claim result.units % 100 == rival.farm.ingredients[ingredient].price.units % 100

  saving = cost.per_piglet(plan) - cost.per_piglet(rival)
  steps = (saving - 1) / (rival.eaten(ingredient) * price_step.units)
  rival.farm.ingredients[ingredient].price + price_step * Int(steps)
}

fn repriced(plan: Plan, ingredient: Size, price: Price) -> Plan {
  claim result.farm == plan.farm.with_price(ingredient, price)

  moved_to(plan.farm.with_price(ingredient, price), plan)
}

// The plan's recipes and blends, on a farm that only has other prices.
fn moved_to(farm: Farm, plan: Plan) -> Plan {
  accept(farm, plan.draft) else panic("no rule depends on a price")
}
