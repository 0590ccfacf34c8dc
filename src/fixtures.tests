// Farms that several modules' tests share.
import ./cost
import ./farm { Equipment, Farm, Ingredient, Limit, Measure, Stage }
import ./input
import ./plan { Plan }

const usual_equipment = Equipment { batch: 100, step: 5, blend_step: 10 }

// Small enough to solve by hand. The early stage needs 25% fish meal, since it can't have soy, and
// the late stage needs 20% soy. Peas alone would suit the early stage, but cost 0.50 kr/kg more.
pub fn small_farm() -> Farm {
  Farm {
    ingredients: [
      Ingredient { name: "barley", price: 1 },
      Ingredient { name: "soy", price: 4 },
      Ingredient { name: "fish", price: 11 },
      Ingredient { name: "peas", price: 4 },
    ],
    measures: [Measure { name: "protein", contents: [100, 400, 500, 200] }],
    stages: [
      Stage {
        name: "early",
        feed: 2,
        limits: [Limit { measure: 0, side: :min, bound: 200 }],
        barred: [1],
      },
      Stage {
        name: "late",
        feed: 10,
        limits: [
          Limit { measure: 0, side: :min, bound: 160 },
          Limit { measure: 0, side: :max, bound: 180 },
        ],
      },
    ],
    equipment: usual_equipment,
  }
}

pub const example_ingredients: Str = embed "../example/ingredients.csv"
pub const example_stages: Str = embed "../example/stages.csv"

pub fn example_farm(
  equipment: Equipment = Equipment { batch: 2000, step: 0.5, blend_step: 1 },
) -> Farm {
  farm_of(example_ingredients, example_stages, equipment)
}

pub fn farm_of(ingredients: Text, stages: Text, equipment: Equipment = usual_equipment) -> Farm {
  input.read_stages(stages, input.read_ingredients(ingredients), equipment)
}

pub fn is_near(found: [F64], expected: [F64]) -> Bool {
  if found.size != expected.size { return false }
  for at, value in found {
    if not ((value - expected[at]).abs() < 1e-6) { return false }
  }

  true
}

// Whether the plan costs this much per piglet, or both are none.
pub fn costs(found: Plan?, kroner: F64?) -> Bool {
  plan = found else return kroner is none
  exact = F64(cost.per_piglet(plan)) / F64(cost.parts_per_krone(plan.farm))
  kroner is some(expected) and is_near([exact], [expected])
}
