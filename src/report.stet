// Lays a plan out for the farmer.
import unicode { Align }
import ./advice { Advice }
import ./cost
import ./farm { Farm, Kg }
import ./plan { Plan, Silo }
import ./warning { Warning }

pub fn describe(advice: Advice) -> Text {
  plan = advice.plan
  [
    mixing_sheet(plan, :a),
    mixing_sheet(plan, :b),
    feeding(plan),
    levels(plan),
    left_out(advice),
  ].join("\n") + warnings(plan.farm)
}

// A blank line and then a line for each warning, or nothing if there are none.
pub fn warnings(farm: Farm) -> Text {
  lines = warning.all_for(farm).map(found => "Warning: {wording(farm, found)}\n").join("")
  if lines.is_empty() { "" } else { "\n{lines}" }
}

fn wording(farm: Farm, found: Warning) -> Text {
  match found {
    :dose(dose) => {
      "the dose of {farm.ingredients[dose.ingredient].name} in {farm.stages[dose.stage].name} "
        + "falls between two weighing steps, which can cost a lot. "
        + "Lower min% to {dose.remedy.min} or raise max% to {dose.remedy.max}."
    }
    :step(step) => {
      kg = step.usable.text().without_trailing_zeros()
      "{farm.ingredients[step.ingredient].name} can only be used in steps of {kg} kg, "
        + "since the other ingredients must make up the batch."
    }
    :shared_step(step) => {
      names = step.ingredients.map(at => farm.ingredients[at].name).join(" + ")
      "{names} must be a multiple of {step.usable.text().without_trailing_zeros()} kg, "
        + "since the other ingredients must make up the batch. "
        + "Give a cheap ingredient the same step kg."
    }
  }
}

fn mixing_sheet(plan: Plan, silo: Silo) -> Text {
  if plan.draft.blends.all(blend => blend == 100 - silo.unblended) {
    return "{silo.title} isn't needed.\n"
  }

  equipment = plan.farm.equipment
  places = places_in(plan.farm.common_step())  // It needs as many as the step that needs most.
  var rows: List<List<Text>> = [["Ingredient", "kg", "Scale reads"]], on_scale = Kg(0)
  var by_hand = List<List<Text>>()
  for at, weight in plan.weights(silo) {
    if weight == 0 { continue }
    ingredient = plan.farm.ingredients[at]
    if ingredient.weighing.step is none {
      on_scale += weight
      rows.push([ingredient.name, fixed(weight, places), fixed(on_scale, places)])
    } else {
      by_hand.push([ingredient.name, fixed(weight, places), "by hand"])
    }
  }

  batch = "{fixed(equipment.batch, places)} kg at {cost.per_kg(plan, silo.unblended)} kr/kg"
  section("{silo.title}: mixing sheet for {batch}", rows + by_hand)
}

fn feeding(plan: Plan) -> Text {
  farm = plan.farm
  var places = 0
  for stage in farm.stages { places = max(places, places_in(stage.feed)) }

  var rows: List<List<Text>> = [["Stage", "Silo A", "Silo B", "kg/piglet", "kr/kg", "kr/piglet"]]
  for at, stage in farm.stages {
    rows.push([
      stage.name,
      "{plan.drawn(at, :a)}%",
      "{plan.drawn(at, :b)}%",
      fixed(stage.feed, places),
      "{cost.per_kg(plan, plan.draft.blends[at])}",
      "{cost.in_kroner(farm, cost.of_stage(plan, at))}",
    ])
  }

  section("Blends", rows) + "\nCost per piglet: {cost.in_kroner(farm, cost.per_piglet(plan))} kr\n"
}

fn levels(plan: Plan) -> Text {
  var rows: List<List<Text>> = [[""]]
  for stage in plan.farm.stages { rows[0].push(stage.name) }
  for at, measure in plan.farm.measures {
    places = level_places(plan.farm, at)
    var row: List<Text> = [measure.name]
    for stage in 0..plan.farm.stages.size { row.push(fixed(plan.level(stage, at, places), places)) }
    rows.push(row)
  }

  section("Levels in the blended feed", rows)
}

// With fewer places than a limit has, a level that meets it could seem not to.
fn level_places(farm: Farm, measure: Size) -> Int {
  var places = 2
  for stage in farm.stages {
    for limit in stage.limits {
      if limit.measure == measure { places = max(places, places_in(limit.bound)) }
    }
  }

  places
}

fn left_out(advice: Advice) -> Text {
  if advice.quotes.is_empty() { return "Every ingredient is used.\n" }

  ingredients = advice.plan.farm.ingredients
  var places = 2
  for ingredient in ingredients { places = max(places, places_in(ingredient.price)) }

  var rows: List<List<Text>> = [["Ingredient", "Price", "Must fall by", "Worth buying at"]]
  for quote in advice.quotes {
    ingredient = ingredients[quote.ingredient]
    var row: List<Text> = [ingredient.name, fixed(ingredient.price, places)]
    if quote.price() is some(price) {
      row.append([fixed(ingredient.price - price, places), fixed(price, places)])
    } else {
      row.append(["-", "not even free"])
    }

    rows.push(row)
  }

  section("Ingredients left out, in kr/kg", rows)
}

// A table with names in its first column, and numbers in the rest.
fn section(title: Str, rows: [List<Text>]) -> Text {
  var alignments = List.filled(rows[0].size, Align.right)
  alignments[0] = :left
  var text = "{title}\n"
  for line in unicode.format_table(rows, alignments).lines() { text.add("  {line}\n") }
  text
}

fn places_in<D: Decimal>(number: D) -> Int {
  number.text().without_trailing_zeros().cut('.').1?.size else 0
}

// Leaves off the zeros past this many places.
fn fixed<D: Decimal>(number: D, places: Int) -> Text {
  require places_in(number) <= places <= D.places
  tested claim D.read(result) == number

  digits = number.text()
  digits.first_bytes(digits.size - (D.places - places)).trim_suffix(".")
}
