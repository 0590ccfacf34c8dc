// Each trial's mix has only a cost. One that costs less than 4 splits into twice that and one more,
// so 1 leads to 2 and 3, and those to 4, 5, 6 and 7. One that costs `finished` doesn't split.
fn costs_found(
  beam: Beam,
  wanted: Wanted,
  finished: F64,
  cutoff: F64 = F64.infinity(),
) -> List<F64> {
  trials = beam.search(
    costing(1.0),
    wanted,
    cutoff,
    trial => {
      cost = trial.mix.cost
      if cost == finished or cost >= 4.0 { return none }
      [costing(2.0 * cost + 1.0), costing(2.0 * cost)]
    },
    trial => trial.mix,
  )
  trials.map(trial => trial.mix.cost)
}

fn costing(cost: F64) -> Trial { Trial { mix: Mix { a: [], b: [], shares: [], cost } } }

test "a finished trial takes up room in the beam only if the cheapest are wanted" {
  beam = Beam { width: 2, depth: 3 }
  expect costs_found(beam, :cheapest, finished: 2.0) == [2.0, 6.0]
  expect costs_found(beam, :finished, finished: 2.0) == [2.0, 6.0, 7.0]
}

test "a trial that isn't finished is returned only if the cheapest are wanted" {
  beam = Beam { width: 2, depth: 1 }
  expect costs_found(beam, :cheapest, finished: 0.0) == [2.0, 3.0]
  expect costs_found(beam, :finished, finished: 0.0) == []
}

test "no half is kept that costs as much as the cutoff" {
  beam = Beam { width: 4, depth: 3 }
  expect costs_found(beam, each(Wanted.all), finished: 0.0, cutoff: 6.0) == [4.0, 5.0]
}
