// Why no plan is lost by stopping early, or by always putting the dearer recipe in silo A.
part of pairing

// The exact cost if the first stages have these blends, and the rest eat just the cheap feed.
spec fn cost_with(farm: Farm, dear: Feed, cheap: Feed, blends: [Percent]) -> Int {
  cheap.alone + range_list(0, blends.size).sum(at => extra(farm, dear, cheap, blends, at))
}

spec fn extra(farm: Farm, dear: Feed, cheap: Feed, blends: [Percent], at: Int) -> Int {
  stage = farm.stages.get(at) else return 0
  (dear.price - cheap.price) * (blends.get(at) else 0) * stage.feed.units
}

proof fn cost_with_every_blend(farm: Farm, dear: Feed, cheap: Feed, draft: Draft) {
  require is_feed_for(dear, farm), is_feed_for(cheap, farm), draft.blends.size == farm.stages.size
  require draft.recipes.a == dear.recipe, draft.recipes.b == cheap.recipe
  claim spent_on(farm, draft) == cost_with(farm, dear, cheap, draft.blends)

  prove every count in 0..=farm.stages.size {
    range_list(0, count).sum(at => spent_in(farm, draft, at))
      == 100 * cheap.price * farm.stages[..count].sum(stage => stage.feed.units)
        + range_list(0, count).sum(at => extra(farm, dear, cheap, draft.blends, at))
  }
}

proof fn lower_blends_cost_less(
  farm: Farm,
  dear: Feed,
  cheap: Feed,
  blends: [Percent],
  draft: Draft,
) {
  require is_feed_for(dear, farm), is_feed_for(cheap, farm), dear.price >= cheap.price
  require draft.recipes.a == dear.recipe, draft.recipes.b == cheap.recipe
  require blends.size <= draft.blends.size, draft.blends.size == farm.stages.size
  require every at, blend in blends { blend <= draft.blends[at] }
  claim cost_with(farm, dear, cheap, blends) <= spent_on(farm, draft)

  cost_with_every_blend(farm, dear, cheap, draft)
  prove every at in 0..draft.blends.size {
    0 <= extra(farm, dear, cheap, blends, at) <= extra(farm, dear, cheap, draft.blends, at)
  }

  prove every count in blends.size..=draft.blends.size {
    range_list(0, blends.size).sum(at => extra(farm, dear, cheap, draft.blends, at))
      <= range_list(0, count).sum(at => extra(farm, dear, cheap, draft.blends, at))
  }
}

proof fn swapping_changes_nothing(farm: Farm, draft: Draft, swapped: Draft) {
  require keeps_the_rules(farm, draft)
  require swapped.recipes.a == draft.recipes.b, swapped.recipes.b == draft.recipes.a
  require swapped.blends.size == draft.blends.size
  require every at, blend in draft.blends { swapped.blends[at] == 100 - blend }
  claim keeps_the_rules(farm, swapped) and spent_on(farm, swapped) == spent_on(farm, draft)

  prove every at in 0..farm.stages.size { spent_in(farm, swapped, at) == spent_in(farm, draft, at) }
}

proof fn every_draft_is_a_pair(farm: Farm, feeds: [Feed], draft: Draft, cutoff: i128?) {
  require has_every_feed(feeds, farm)
  require every cheap in feeds {
    every dear in feeds { is_settled(farm, dear, cheap, cutoff) }
  }

  claim is_ruled_out(farm, draft, cutoff)

  if not keeps_the_rules(farm, draft) { return }
  swapped = draft.swapped()
  swapping_changes_nothing(farm, draft, swapped)
}
