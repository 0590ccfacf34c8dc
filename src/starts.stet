// Shares for the alternation to start from.
import random
import ./farm { Farm, Stage }
import ./ladder

// Some of these move the piglets from silo A to silo B as they grow. The rest are in no order, for
// needs that rise and fall. The seed is fixed, so that the same farm always gets the same plan.
pub fn varied(farm: Farm, count: Size) -> List<List<F64>> {
  stages = farm.stages.size
  var rng = random.new(1), starts: List<List<F64>> = [List.filled(stages, 1.0)]
  for switch in 1..stages { starts.push(ramp(stages, switch - 1, switch)) }
  for _ in 0..count / 2 {
    last_on_a = rng.below(stages)
    starts.push_unique(ramp(stages, last_on_a, rng.between(last_on_a + 1, stages)))
    starts.push_unique(List.filled_by(stages, _ => [0.0, 1.0, rng.float()][rng.below(3)]))
  }

  // The bars may leave a silo empty in all of those. But if there's any plan, then its silo A holds
  // some ingredient, and the stages that bar that one can share silo B.
  for ingredient in 0..farm.ingredients.size {
    starts.push_unique(farm.stages.map(stage => share_if_in_a(stage, ingredient)))
  }

  // With mosts, it may take several ingredients to fill silo A.
  if farm.ingredients.any(ingredient => ingredient.weighing.most is not none) {
    for _ in 0..count { starts.push_unique(crowding_a(farm, edit rng)) }
  }

  starts
}

// Takes the stages in a random order, and gives silo A to each whose bars leave enough to fill it.
fn crowding_a(farm: Farm, edit rng: random.Rng) -> List<F64> {
  var order = List.filled_by(farm.stages.size, at => Size(at))
  rng.shuffle(edit order)
  var room = ladder.all_for(farm).map(each => each.heaviest())
  var shares = List.filled(farm.stages.size, 0.0)
  for stage in order {
    var left = room
    for ingredient in farm.stages[stage].barred { left[ingredient] = 0 }
    if left.sum() >= farm.equipment.batch.units { (room, shares[stage]) = (left, 1.0) }
  }

  shares
}

fn share_if_in_a(stage: Stage, ingredient: Size) -> F64 {
  if stage.barred.has(ingredient) { 0.0 } else { 1.0 }
}

fn ramp(stages: Size, last_on_a: Int, first_on_b: Int) -> List<F64> {
  List.filled_by(
    stages,
    stage => (F64(first_on_b - stage) / F64(first_on_b - last_on_a)).clamp(0.0, 1.0),
  )
}

// The shares with every stage that bars this ingredient moved to one silo, so that the other may
// hold it. The alternation can't find that by itself, as nothing is saved until the move is
// complete.
pub fn making_room_for(farm: Farm, ingredient: Size, shares: [F64]) -> List<List<F64>> {
  var starts = List<List<F64>>()
  for share in [1.0, 0.0] {
    starts.push_unique(List.filled_by(shares.size, at => if farm.stages[at].barred.has(ingredient) {
      share
    } else {
      shares[at]
    }))
  }

  starts
}
