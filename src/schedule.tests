import random
import ./farm { Level }
import ./fixtures { farm_of, is_near }

// The premix's schedule, in a batch of 100 kg with steps of 5.
fn schedule_for(rows: Str) -> Schedule? {
  farm = farm_of("name,price\nbarley,1\npremix,18", "stage,a,b,c\nfeed,1,1,1\n{rows}")
  Schedule.of(farm, 1, Ladder(farm.ingredients[1].weighing, farm.equipment))
}

fn fixing(doses: Str) -> Schedule? { schedule_for("min% premix,{doses}\nmax% premix,{doses}") }

test "it takes two different fixed doses to make a schedule" {
  expect fixing(each("5,5,5", "5,,", "0,0,0")) is none
  expect schedule_for("min% premix,5,10,15\nmax% premix,5,11,") is none
  expect fixing(each("5,,10", "5,5,0")) is not none
}

test "blends are allowed if whole steps give every dose" {
  schedule = fixing("8,5,2") else panic("the doses differ")
  expect schedule.allows([80, 50, 20]) and schedule.allows([20, 50, 80])
  expect not schedule.allows(each([80, 51, 20], [100, 50, 0], [50, 50, 50]))
}

test "a stage that fixes no dose gets what's wanted, as nearly as it can" {
  schedule = fixing("10,,0") else panic("the doses differ")
  (wanted, share) = each((0.03, 0.3), (0.2, 1.0))
  [shares] = schedule.all_shares([0, 100], [0.0, wanted, 0.0]) else panic("there's one way")
  expect is_near(shares, [1.0, share, 0.0])
}

test "no blends that give the doses are lost" (seed: u32) {
  var rng = random.new(seed)
  b = rng.below(20)
  a = rng.between(b + 1, 20)
  blends = List.filled_by(3, _ => Percent(rng.between(0, 100)))
  doses = blends.map(blend => "{Level.units(50_000 * (blend * a + (100 - blend) * b))}")
  if blends.all(blend => blend == blends[0]) { return }

  schedule = fixing(doses.join(",")) else panic("the doses differ")
  expect schedule.allows(blends)
  expect schedule.all_shares(List.filled_by(101, blend => Percent(blend)), [0.0; 3])
    .any(shares => is_near(shares, blends.map(blend => F64(blend) / 100.0)))
}
