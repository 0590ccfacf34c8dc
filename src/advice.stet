// A plan, and what its unused ingredients would have to cost. Each such price comes with evidence:
// a rival plan that's cheaper at that price.
import ./cost
import ./farm { Farm, Ingredient, Price }
import ./plan { Plan }

// `rival` is none if no cheaper plan was found even with the ingredient free.
pub data Quote { ingredient: Size, rival: Plan? }

pub type Advice { pub readonly plan: Plan, pub readonly quotes: List<Quote> }
  claim every quote in @quotes {
    if quote.rival is some(rival) { undercuts(rival, @plan, quote.ingredient) }
  }

pub fn Advice.new(take plan: Plan, take quotes: List<Quote>) -> Advice {
  for quote in quotes {
    if quote.rival is some(rival) and not undercuts(rival, plan, quote.ingredient) {
      panic("a quote's rival isn't the bargain that it's said to be")
    }
  }

  Advice { plan, quotes }
}

// Whether the rival uses the ingredient and costs less, on a farm that differs only in that the
// ingredient is cheaper.
pub fn undercuts(rival: Plan, plan: Plan, ingredient: Size) -> Bool {
  price = rival.farm.ingredients[ingredient].price
  price < plan.farm.ingredients[ingredient].price
    and rival.farm == plan.farm.with_price(ingredient, price)
    and rival.eaten(ingredient) > 0
    and cost.per_piglet(rival) < cost.per_piglet(plan)
}

// The price at which the ingredient is worth buying.
pub fn Quote.price(self) -> Price? { (try @rival).farm.ingredients[@ingredient].price }
