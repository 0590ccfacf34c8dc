// A plan, and what its unused ingredients would have to cost. Each such price comes with evidence:
// a rival plan that's cheaper at that price.
import ./cost
import ./farm { Farm, Ingredient, Price }
import ./ladder { can_weigh }
import ./plan { Plan, Silo, uses_ingredient }

// `rival` is none if no cheaper plan was found even with the ingredient free.
pub data Quote { ingredient: Size, rival: Plan? }

pub type Advice { pub readonly plan: Plan, pub readonly quotes: List<Quote> }
  // The ingredients that are quoted are just those that no piglet eats.
  claim every quote in @quotes { is_left_out(@plan, quote.ingredient) }
  claim every ingredient in 0..@plan.farm.ingredients.size {
    if is_left_out(@plan, ingredient) {
      any quote in @quotes { quote.ingredient == ingredient }
    }
  }

  claim every quote in @quotes {
    if quote.rival is some(rival) { is_bargain(rival, @plan, quote.ingredient) }
  }

spec fn is_left_out(plan: Plan, ingredient: Size) -> Bool {
  ingredient < plan.farm.ingredients.size and not uses_ingredient(plan.draft, ingredient)
}

// The rival is a Plan, so it keeps the rules of its own farm.
spec fn is_bargain(rival: Plan, plan: Plan, ingredient: Size) -> Bool {
  only_price_fell(plan.farm, rival.farm, ingredient)
    and uses_ingredient(rival.draft, ingredient)
    and cost.spent(rival) < cost.spent(plan)
}

// Whether the quote is in whole øre, and no plan is cheaper at any whole øre above it. An øre is
// 100 of a price's units.
pub spec fn is_highest(quote: Quote, plan: Plan) -> Bool {
  quoted = quoted_units(quote)
  quoted % 100 == 0 and every farm: Farm {
    if only_price_fell(plan.farm, farm, quote.ingredient) {
      price = farm.ingredients[quote.ingredient].price.units
      if price % 100 == 0 and price > quoted { cost.is_floor(cost.spent(plan), farm) }
    }
  }
}

// "Not even free" counts as one øre below 0.
pub spec fn quoted_units(quote: Quote) -> Int {
  quote.rival?.farm.ingredients.get(quote.ingredient)?.price.units else -100
}

spec fn only_price_fell(before: Farm, after: Farm, ingredient: Size) -> Bool {
  after.measures == before.measures
    and after.stages == before.stages
    and after.equipment == before.equipment
    and after.has_weighing_columns == before.has_weighing_columns
    and after.ingredients.size == before.ingredients.size
    and ingredient < before.ingredients.size
    and after.ingredients[ingredient].name == before.ingredients[ingredient].name
    and after.ingredients[ingredient].weighing == before.ingredients[ingredient].weighing
    and after.ingredients[ingredient].price < before.ingredients[ingredient].price
    and every at, other in before.ingredients { at == ingredient or after.ingredients[at] == other }
}

pub fn Advice.new(take plan: Plan, take quotes: List<Quote>) -> Advice {
  claim result.plan == old plan and result.quotes == old quotes

  if quotes.map(quote => quote.ingredient) != left_out(plan) {
    panic("the quotes aren't for the ingredients that are left out")
  }

  for quote in quotes {
    if quote.rival is some(rival) and not undercuts(rival, plan, quote.ingredient) {
      panic("a quote's rival isn't the bargain that it's said to be")
    }
  }

  Advice { plan, quotes }
}

// The ingredients that no piglet eats, in the farmer's order.
pub fn left_out(plan: Plan) -> List<Size> {
  claim every ingredient: Size { result.has(ingredient) == is_left_out(plan, ingredient) }

  List.filled_by(plan.farm.ingredients.size, at => Size(at)).filter(at => plan.eaten(at) == 0)
}

// Whether the rival uses the ingredient and costs less, on a farm that differs only in that the
// ingredient is cheaper.
fn undercuts(rival: Plan, plan: Plan, ingredient: Size) -> Bool {
  claim result == is_bargain(rival, plan, ingredient)

  price = rival.farm.ingredients[ingredient].price
  price < plan.farm.ingredients[ingredient].price
    and rival.farm == plan.farm.with_price(ingredient, price)
    and rival.eaten(ingredient) > 0
    and cost.per_piglet(rival) < cost.per_piglet(plan)
}

// The price at which the ingredient is worth buying.
pub fn Quote.price(self) -> Price? {
  claim (result is none) == (@rival is none)
  claim if @rival is some(rival) { result == rival.farm.ingredients[@ingredient].price }

  (try @rival).farm.ingredients[@ingredient].price
}

// The harm of bad advice: the farmer buys at the quoted price, and would have done as well by
// keeping to the printed recipes and blends, which `kept` follows at the rival's prices.
pub proof fn buying_beats_keeping_the_plan(advice: Advice, quote: Quote, rival: Plan, kept: Plan) {
  require advice.quotes.has(quote), quote.rival == rival
  require kept.farm == rival.farm, kept.draft == advice.plan.draft

  claim cost.spent(rival) < cost.spent(kept)

  cost.unused_price_is_ignored(advice.plan, kept, quote.ingredient)
}

// Another harm: the farmer buys, and then can't weigh out the cheaper plan on the farm as it is.
pub proof fn a_bargain_can_be_weighed(advice: Advice, quote: Quote, rival: Plan, silo: Silo) {
  require advice.quotes.has(quote), quote.rival == rival

  claim rival.weights(silo).sum(weight => weight.units) == advice.plan.farm.equipment.batch.units
  claim every at, listed in advice.plan.farm.ingredients {
    can_weigh(listed.weighing, advice.plan.farm.equipment, rival.weights(silo)[at].units)
  }
}

// If nothing beats the plan one øre above the quote, then nothing does at any higher price.
pub proof fn no_rival_just_above(quote: Quote, plan: Plan, above: Farm) {
  require only_price_fell(plan.farm, above, quote.ingredient)
  require above.ingredients[quote.ingredient].price.units == quoted_units(quote) + 100
  claim if quoted_units(quote) % 100 == 0 and cost.is_floor(cost.spent(plan), above) {
    is_highest(quote, plan)
  }

  prove every farm: Farm {
    if only_price_fell(plan.farm, farm, quote.ingredient)
        and farm.ingredients[quote.ingredient].price >= above.ingredients[quote.ingredient].price
        and cost.is_floor(cost.spent(plan), above) {
      cost.is_floor(cost.spent(plan), farm)
    }
  } by {
    cost.higher_prices_keep_a_floor(cost.spent(plan), above, farm)
  }
}
