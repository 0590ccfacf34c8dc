import ./fixtures { farm_of, is_near }

// The stage needs 20% soy, in a batch of 100 kg.
fn choices_with(least: Int, cutoff: F64 = F64.infinity()) -> List<Trial> {
  model = Model(
    farm_of(
      "name,price,protein,least kg\nbarley,1,0,\nsoy,3,100,{least}",
      "stage,a\nfeed,1\nmin protein,20",
    )
  )
  start = model.best_recipes([1.0]) else panic("there are recipes")
  choices(model, start, Beam { width: 16, depth: 40 }, cutoff)
}

test "an ingredient with a large least goes in one silo, and the shares dilute it" {
  mix = choices_with(50)[0].mix
  expect is_near(mix.fed(1), [0.2])
  expect [mix.a[1], mix.b[1]].all(soy => soy < 1e-9 or soy > 0.5 - 1e-9)
}

test "a least under a tenth of a batch is left to the rounding" {
  expect choices_with(9).is_empty() and not choices_with(10).is_empty()
}

test "no choice costs as much as the cutoff" { expect choices_with(50, cutoff: 1.0).is_empty() }
