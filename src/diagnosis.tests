import random
import ./exhaustive { with_least_share }
import ./farm { Content, Ingredient, Level, Limit, Measure, Price, Side }
import ./fixtures { farm_of, small_farm }

const ingredients = "name,price,protein,fat\nbarley,1,0,0\nsoy,3,100,0\noil,9,0,100\nfish,11,200,0"

fn explanation(rows: Text, listed: Str = ingredients) -> Text {
  farm = farm_of(copy listed, "stage,a,b,c\nfeed,1,1,1\n{rows}")
  expect planner.search_for_plan(farm) is none
  explain(farm)
}

test "names just the limits and bars that conflict" {
  rows =
    "min protein,70,70,201\nmin fat,40,40,\nmax% barley,50,50,50\nbar fish,yes,,\nbar barley,yes,,"
  expect explanation(rows).lines()[1..]
    == ["  a: min protein 70, min fat 40, bar fish", "  c: min protein 201"]
}

test "says when rounding is to blame" {
  expect explanation("min fat,0.1,,\nmax fat,0.2,,").contains("after rounding")
}

test "says when it would take a third silo" {
  expect explanation("min% barley,100,,\nmin% soy,,100,\nmin% oil,,,100").contains("no two feeds")
}

// Each of these is an ingredient's step, least and most, in a batch of 100 kg with steps of 5.
fn weighed(barley: Str, soy: Str, fish: Str) -> Text {
  "name,price,protein,step kg,least kg,most kg\nbarley,1,0,{barley}\nsoy,3,100,{soy}\nfish,11,200,{fish}"
}

test "names just the mosts that conflict, after the bars" {
  listed = weighed(",,90", ",,12.5", ",,20")
  expect explanation("min protein,13,53,201\nbar fish,yes,,", listed).lines()[1..] == [
    "  a: min protein 13, bar fish, most kg soy 12.5",
    "  b: min protein 53, most kg soy 12.5, most kg fish 20",
    "  c: min protein 201",
  ]
}

test "mosts may not add up to a batch" {
  expect explanation("", weighed(",,90", ",,9.999", ",,0")).lines()[1]
    == "  a: most kg barley 90, most kg soy 9.999, most kg fish 0"
}

test "a step, a least, or a most between two steps counts as rounding" {
  listed = weighed(",,", each("20,,", ",20,", ",,14", "20,25,35"), ",,0")
  expect explanation("min protein,11.01,,\nmax protein,11.02,,", listed)
    .ends_with("or wider limits, or ease a step kg, least kg or most kg")
}

test "only a sheet that has those columns is told to ease them" {
  rows = "min protein,0.1,0.1,0.1\nmax protein,0.2,0.2,0.2"
  expect explanation(rows).ends_with("or wider limits")
  expect explanation(rows, weighed(",,", ",,", ",,")).ends_with("most kg")
}

test "a least share is only blamed if it rules out a blend" {
  // The stages need 100%, 10% and 0% of soy, and the blend step is 10.
  farm = farm_of(
    "name,price\nbarley,1\nsoy,3",
    "stage,a,b,c\nfeed,1,1,1\nmin% soy,100,10,\nmax% soy,,10,0",
  )
  (free, stalling) = (with_least_share(farm, 10), with_least_share(farm, 11))
  expect planner.search_for_plan(free) is not none and planner.search_for_plan(stalling) is none
  expect explain(stalling).ends_with("or wider limits, or lower --least-share")
  expect explain(free).ends_with("or wider limits")
}

// 0, or anything from a millionth to almost a billion.
fn any_content(edit rng: random.Rng) -> Content {
  if rng.chance(0.2) { return 0 }
  Level.units(rng.between(-9, 99) * Int(10).pow(rng.between(0, 13)))
}

// One stage, whose limits are just the first ingredient's own contents.
fn fed_by_the_first(seed: Int) -> Farm {
  var rng = random.new(seed), stage = Stage { name: "a", feed: 1 }
  listed = List.filled_by(rng.between(1, 8), at => Ingredient {
    name: "i{at}",
    price: Price(rng.between(1, 9)),
  })

  measures = List.filled_by(rng.between(1, 5), at => Measure {
    name: "n{at}",
    contents: listed.map(_ => any_content(edit rng)),
  })

  for at, measure in measures {
    for side in Side.all {
      if rng.chance(0.6) {
        stage.limits.push(Limit { measure: at, side, bound: measure.contents[0] })
      }
    }
  }

  Farm { ingredients: listed, measures, stages: [stage], equipment: small_farm().equipment }
}

fn is_impossible(farm: Farm) -> Bool { conflict_in(farm, farm.stages[0]) is not none }

test "a stage that can just be fed isn't impossible, however far apart the contents" (seed: u32) {
  for offset in 0..20 {
    expect not is_impossible(fed_by_the_first(seed * 20 + offset))
  }
}

test "a stage that's short by a millionth is impossible, however far apart the contents" (
  seed: u32,
) {
  var farm = fed_by_the_first(seed)
  richest = farm.measures[0].contents.max() else panic("there are ingredients")
  farm.stages[0].limits.push(Limit { measure: 0, side: :min, bound: richest + 0.000001 })
  expect is_impossible(farm)
}
