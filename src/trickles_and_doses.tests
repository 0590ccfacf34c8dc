import ./farm { Equipment }
import ./fixtures { farm_of, is_near }

const narrow = Beam { width: 4, depth: 8 }

// The stages need 2% and 1% of lysine, and one step of it is 5% of a batch.
fn lysine_model(more_rows: Text) -> Model {
  Model(
    farm_of(
      "name,price,lysine\nbarley,1,0\nrye,0.99,0\nlysine,50,100",
      "stage,a,b\nfeed,1,1\nmin lysine,2,1\n{more_rows}",
    )
  )
}

fn settled(model: Model) -> Mix {
  alternation.settle(model, [1.0, 0.0]) else panic("there are recipes")
}

fn drawn_from_dosed_silo(mix: Mix) -> List<F64> {
  mix.shares.map(share => if mix.a[2] > mix.b[2] { share } else { 1.0 - share })
}

test "a dose that's less than a step goes in one silo, and the shares dilute it" {
  model = lysine_model("")
  mix = round(model, settled(model), narrow, F64.infinity())[0]
  expect is_near([min(mix.a[2], mix.b[2]), max(mix.a[2], mix.b[2])], [0.0, 0.05])
  expect is_near(drawn_from_dosed_silo(mix), [0.4, 0.2])
}

test "nothing is kept that costs as much as the cutoff" {
  model = lysine_model("")
  expect round(model, settled(model), narrow, 1.0).is_empty()
}

test "a stage may draw on both silos once what it bars is left out" {
  model = lysine_model("bar rye,yes,")
  mixes = round(model, settled(model), narrow, F64.infinity())
  expect mixes.any(mix => mix.b[1] > 0.0 and mix.shares[0] == 1.0)

  mix = mixes.min_by(mix => mix.cost) else panic("there are mixes")
  expect is_near(drawn_from_dosed_silo(mix), [0.4, 0.2])
}

test "a barred ingredient can be kept, whatever that costs" {
  model = lysine_model("bar rye,yes,")
  mixes = round(model, settled(model), narrow, F64.infinity(), kept: 1)
  expect not mixes.is_empty() and mixes.all(mix => mix.b[1] >= 0.05 - 1e-9)
}

// The shares for a middle stage that would best draw 4% from silo A.
fn shares_without_trickle(blend_step: Int, least_share: Int, last_feed: Int) -> List<F64> {
  farm = farm_of(
    "name,price,protein\nbarley,1,0\nsoy,3,100",
    "stage,a,b,c\nfeed,1,1,{last_feed}\nmin protein,100,4,0",
    Equipment { batch: 1000, step: 0.001, blend_step, least_share },
  )
  model = Model(farm)
  start = model.best_recipes([1.0, 0.04, 0.0]) else panic("there are recipes")
  round(model, start, narrow, F64.infinity())[0].shares
}

test "a trickle is shut off or raised to the least share, whichever is cheaper" {
  expect is_near(shares_without_trickle(1, 10, last_feed: 1), [1.0, 0.0, 0.0])
  expect is_near(shares_without_trickle(1, 10, last_feed: 9), [1.0, 0.1, 0.0])
}

test "a trickle is raised to a whole blend step, if the silos can run together at one" {
  expect is_near(shares_without_trickle(20, 30, last_feed: 10), [1.0, 0.4, 0.0])
  expect is_near(shares_without_trickle(20, 50, last_feed: 10), [1.0, 0.0, 0.0])
  expect is_near(shares_without_trickle(20, 50, last_feed: 99), [1.0, 1.0, 0.0])
}
