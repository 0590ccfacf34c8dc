import ./farm { Equipment, Level, Weight }
import ./fixtures { example_farm, farm_of }

fn warnings_for(rows: Str, steps: Int = 30) -> List<Dose> {
  farm = farm_of(
    "name,price,salt,% premix\nbarley,1,0,0\npremix,18,100,100",
    "stage,a,b\nfeed,1,1\n{rows}",
    Equipment { batch: Weight.units(steps), step: 0.001, blend_step: 1 },
  )
  awkward_doses(farm)
}

test "the example's premix is between steps of 1 kg in 600, and not of 0.5 kg in 2000" {
  expect awkward_doses(example_farm(Equipment { batch: 600, step: 1, blend_step: 1 }))
    == [Dose { ingredient: 21, stage: 0, remedy: Remedy { min: 0.33, max: 0.50 } }]
  expect awkward_doses(example_farm()) == []
}

test "only a range of percentages with no whole step in it is warned of" {
  rows = each(
    "min% premix,4,\nmax% premix,,4",
    "min% premix,5,\nmax% premix,4,",
    "min% premix,4,\nmax% barley,4,",
    "min% premix,9,10\nmax% premix,10,11",
    "min% premix,0,4\nmax% premix,0,0",
    "min% premix,100,\nmax% premix,100,",
    "min salt,4,4\nmax salt,4,4",
    "min % premix,4,4\nmax % premix,4,4",
  )
  expect warnings_for(rows) == []
}

test "a dose that only just misses a step is warned of" {
  expect warnings_for("min% premix,,3.333334\nmax% premix,,6.666666")
    == [Dose { ingredient: 1, stage: 1, remedy: Remedy { min: 3.33, max: 6.67 } }]
}

type Millionths = Int where 0 < it <= 100_000_000

fn dosed(low: Str, high: Str, steps: Int) -> List<Dose> {
  warnings_for("min% premix,{low},\nmax% premix,{high},", steps)
}

test "typing either suggestion into the sheet clears the warning" (millionths: Millionths) {
  steps = each(1, 7, 600, 30_001, 99_999_999)
  dose = "{Level.units(millionths)}"
  [warning] = dosed(dose, dose, steps) else {
    expect millionths * steps % 100_000_000 == 0
    return
  }

  expect dosed("{warning.remedy.min}", dose, steps) == []
  expect dosed(dose, "{warning.remedy.max}", steps) == []
}

// The premix's step, least and most are in a batch of 100 kg, whose mixer has steps of 1 kg.
fn remedy_with(cells: Str, low: Str, high: Str) -> Remedy? {
  farm = farm_of(
    "name,price,step kg,least kg,most kg\noats,1,,,\npremix,18,{cells}",
    "stage,a\nfeed,1\nmin% premix,{low}\nmax% premix,{high}",
    Equipment { batch: 100, step: 1, blend_step: 1 },
  )
  awkward_doses(farm).first()?.remedy
}

test "a dose is judged by the ingredient's own step and least" {
  expect remedy_with("0.5,,", "4.5", "4.5") is none
  expect remedy_with("30,,", "31", "59") == Remedy { min: 30, max: 60 }
  expect remedy_with("3,10,", "4", "11") == Remedy { min: 0, max: 12 }
  expect remedy_with("3,10,", "0", "11") is none
}

test "a dose isn't between two steps if no weight gives more" {
  expect remedy_with("30,,60", "31", "59") == Remedy { min: 30, max: 60 }
  expect remedy_with(each("30,,59.999", "20,25,35", ",,0", ",101,", "101,,"), "31", "59") is none
  expect remedy_with("30,,", "91", "99") is none
}
