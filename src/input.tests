import ./fixtures { example_farm, small_farm }
import ./sheet { Mistake }

const ingredients = "ingredient,price,protein\nbarley,1,100\nsoy,4,400\nfish,11,500\npeas,4,200\n"

fn farm_with(rows: Str) -> Farm {
  read_stages(
    "stage,early,late\nfeed,2,10\n{rows}",
    read_ingredients(ingredients),
    small_farm().equipment,
  )
}

test "the sheets give the farm" {
  expect farm_with("min protein,200,160\nMax Protein,,180\nbar SOY,Yes,no") == small_farm()
}

test "an ingredient's percentage is limited like a nutrient" {
  farm = farm_with("min% peas,5,\nmax% peas,,12.5")
  expect farm.measures[1..] == [Measure { name: "% peas", contents: [0, 0, 0, 100] }]
  expect farm.stages[0].limits == [Limit { measure: 1, side: :min, bound: 5 }]
  expect farm.stages[1].limits == [Limit { measure: 1, side: :max, bound: 12.5 }]
}

test "at most 0% is a bar" { expect farm_with("max% soy,0,") == farm_with("bar soy,yes,") }

test "a row that isn't understood is never skipped" {
  (row, message) = each(
    ("min lysine,1,1", "no nutrient is named \"lysine\""),
    ("bar soya,yes,", "no ingredient is named \"soya\""),
    ("bar soy,x,", "bar soy: expected yes or no, but found \"x\""),
    ("Feed,1,1", "\"Feed\" is listed twice"),
    ("protein,1,1", "\"protein\" should be feed, or begin with min, max, min%, max% or bar"),
    (
      "max% soy,,101",
      "max% soy, late: expected a number from 0 to 100 with at most 6 decimals, but found \"101\"",
    ),
  )
  _ = farm_with(row) catch mistake {
    expect mistake == Mistake { line: 3, message }
    return
  }

  expect false
}

test "every stage eats something" {
  text = each("stage\nfeed", "stage,a\nmin protein,1", "stage,a\nfeed,0", "stage,a,b\nfeed,1,")
  expect read_stages(text, read_ingredients(ingredients), small_farm().equipment) fails Mistake {
    ..,
  }
}

test "every ingredient has its own name, a price and all of its contents" {
  text = each(
    "name,price",
    "name,protein\noats,1",
    "name,price\noats,-1",
    "name,price\noats,1\nOats,2",
    "name,price,protein\noats,1,",
  )
  expect read_ingredients(text) fails Mistake { .. }
}

test "the example is read" {
  farm = example_farm()
  expect farm.ingredients.size == 22 and farm.stages.size == 7
  expect farm.stages[0].barred.map(at => farm.ingredients[at].name)
    == ["rapeseed meal", "fava beans"]
}
