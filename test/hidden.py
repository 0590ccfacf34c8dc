#!/usr/bin/env python3
"""Hides a plan in farms of several awkward kinds. The program has to find one that costs no more."""
import random
from dataclasses import replace
from fractions import Fraction

import farms
from audit import audit, audit_if_planned
from comparison import SLACK


def with_lookalikes(rng):
    """Other suppliers offer much the same ingredients. The hidden plan is the one found without them."""
    farm, _ = farms.with_few_ingredients(rng, bar_chance=0)
    offers = {}
    for name in rng.sample(list(farm.ingredients), 2):
        offer = {**farm.ingredients[name]}
        offer["price"] = f"{float(offer['price']) + rng.choice([0, 0.01]):.2f}"
        offer["n0"] += rng.choice(["", ".1"])
        offers[f"other {name}"] = offer
    feeds = {stage: {**feed, **dict.fromkeys(offers, 0)} for stage, feed in audit(farm).feeds.items()}
    return replace(farm, ingredients={**farm.ingredients, **offers}), feeds


def with_many_bars(rng):
    return farms.with_few_ingredients(rng, bar_chance=rng.choice([0.6, 1]))


def with_prices_far_apart(rng):
    farm, feeds = farms.with_few_ingredients(rng)
    for name in farm.ingredients:
        farm = farm.with_price(name, rng.choice([0, 0.0001, 0.01, 2, 300, 1_000_000]))
    return farm, feeds


def with_a_fixed_dose(rng):
    """One feed suits every stage, and they all need just its dose of one ingredient."""
    farm, feeds = farms.plant(rng, 8, 3, 5, steps=200, blend_step=1)
    feed = rng.choice(list(feeds.values()))
    farm.stages = {"feed": farm.stages["feed"]}
    for name in farm.nutrients():
        level = farm.mean(feed, name)
        farm.stages[f"min {name}"] = {at: f"{int(level * rng.randint(700_000, 990_000))}e-6" for at in feeds}
    dosed = rng.choice([name for name in feed if feed[name] > 0])
    for side in "min", "max":
        farm.stages[f"{side}% {dosed}"] = dict.fromkeys(feeds, f"{float(100 * feed[dosed]):.3f}")
    return farm, dict.fromkeys(feeds, feed)


def with_steps_leasts_and_mosts(rng):
    return farms.plant(rng, 12, 6, 5, steps=400, blend_step=1, weigh=farms.weigh_by_hand)


def with_mosts_and_many_bars(rng):
    """It takes three ingredients to fill a silo, and the stages bar some of the other silo's."""
    names = [f"i{at}" for at in range(6)]
    ingredients = {name: {"price": f"{rng.uniform(1, 9):.2f}", "most kg": "400"} for name in names}
    farm = farms.Farm(ingredients, {}, "1200", "1")
    a, b = (dict.fromkeys(half, Fraction(1, 3)) for half in (names[:3], names[3:]))
    feeds = {f"s{at}": farm.blend(a, b, rng.choice([0, 100])) for at in range(10)}
    farm.stages["feed"] = dict.fromkeys(feeds, "1")
    for name in names:
        farm.stages[f"bar {name}"] = {at: "" if feed[name] else rng.choice(["", "yes"]) for at, feed in feeds.items()}
    return farm, feeds


def with_a_least_share(rng):
    least_share = rng.randint(2, 50)
    if rng.random() < 0.5:
        return farms.with_few_ingredients(rng, least_share=least_share)
    return farms.plant(rng, 10, 5, 6, steps=400, blend_step=1, least_share=least_share)


KINDS = [
    with_lookalikes,
    with_many_bars,
    with_prices_far_apart,
    with_a_fixed_dose,
    with_steps_leasts_and_mosts,
    with_mosts_and_many_bars,
    with_a_least_share,
]


def is_missed(kind, seed):
    farm, feeds = kind(random.Random(seed))
    assert all(farm.suits(feed, stage) for stage, feed in feeds.items())
    run = audit_if_planned(farm)
    return run is None or run.cost * (1 - SLACK) > farm.cost(feeds)


if __name__ == "__main__":
    misses = {kind.__name__: [seed for seed in range(60) if is_missed(kind, seed)] for kind in KINDS}
    assert not any(misses.values()), misses
