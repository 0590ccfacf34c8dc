#!/usr/bin/env python3
"""Hides a plan in farms of several awkward kinds. The program has to find one that costs no more."""
import random
from dataclasses import replace
from subprocess import CalledProcessError

import farms
from audit import audit
from compare import SLACK


def with_lookalikes(rng):
    """Other suppliers offer much the same ingredients. The hidden plan is the one found without them."""
    farm, _ = farms.small(rng, bar_chance=0)
    offers = {}
    for name in rng.sample(list(farm.ingredients), 2):
        offer = {**farm.ingredients[name]}
        offer["price"] = f"{float(offer['price']) + rng.choice([0, 0.01]):.2f}"
        offer["n0"] += rng.choice(["", ".1"])
        offers[f"other {name}"] = offer
    feeds = {stage: {**feed, **dict.fromkeys(offers, 0)} for stage, feed in audit(farm).feeds.items()}
    return replace(farm, ingredients={**farm.ingredients, **offers}), feeds


def with_many_bars(rng):
    return farms.small(rng, bar_chance=rng.choice([0.6, 1]))


def with_prices_far_apart(rng):
    farm, feeds = farms.small(rng)
    for name in farm.ingredients:
        farm = farm.with_price(name, rng.choice([0, 0.0001, 0.01, 2, 300, 1_000_000]))
    return farm, feeds


def with_a_fixed_dose(rng):
    """One feed suits every stage, and they all need just its dose of one ingredient."""
    farm, feeds = farms.plant(rng, 8, 3, 5, steps=200, blend_step=1)
    feed = rng.choice(list(feeds.values()))
    farm.stages = {"feed": farm.stages["feed"]}
    for name in farm.nutrients():
        level = farm.mean(feed, name)
        farm.stages[f"min {name}"] = {at: f"{int(level * rng.randint(700_000, 990_000))}e-6" for at in feeds}
    dosed = rng.choice([name for name in feed if feed[name] > 0])
    for side in "min", "max":
        farm.stages[f"{side}% {dosed}"] = dict.fromkeys(feeds, f"{float(100 * feed[dosed]):.3f}")
    return farm, dict.fromkeys(feeds, feed)


KINDS = [
    with_lookalikes,
    with_many_bars,
    with_prices_far_apart,
    with_a_fixed_dose,
]


def is_missed(kind, seed):
    try:
        farm, feeds = kind(random.Random(seed))
        assert all(farm.suits(feed, stage) for stage, feed in feeds.items())
        return audit(farm).cost * (1 - SLACK) > farm.cost(feeds)
    except CalledProcessError:
        return True


if __name__ == "__main__":
    misses = {kind.__name__: [seed for seed in range(60) if is_missed(kind, seed)] for kind in KINDS}
    assert not any(misses.values()), misses
