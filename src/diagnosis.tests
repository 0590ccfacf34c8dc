import ./fixtures { farm_of }

const ingredients = "name,price,protein,fat\nbarley,1,0,0\nsoy,3,100,0\noil,9,0,100\nfish,11,200,0"

fn explanation(rows: Text) -> Text {
  farm = farm_of(ingredients, "stage,a,b,c\nfeed,1,1,1\n{rows}")
  expect search.cheapest_plan(farm) is none
  explain(farm)
}

test "names just the limits and bars that conflict" {
  rows =
    "min protein,70,70,201\nmin fat,40,40,\nmax% barley,50,50,50\nbar fish,yes,,\nbar barley,yes,,"
  expect explanation(rows).lines()[1..]
    == ["  a: min protein 70, min fat 40, bar fish", "  c: min protein 201"]
}

test "says when rounding is to blame" {
  expect explanation("min fat,0.1,,\nmax fat,0.2,,").contains("after rounding")
}

test "says when it would take a third silo" {
  expect explanation("min% barley,100,,\nmin% soy,,100,\nmin% oil,,,100").contains("no two feeds")
}
