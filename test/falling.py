#!/usr/bin/env python3
"""Plans the examples with a fixed dose of premix that falls from week to week.

With a number as its argument, it draws that many rows of doses.
"""
import random
import sys
from dataclasses import replace
from fractions import Fraction

import farms
from audit import audit, audit_if_planned
from comparison import compare


def with_doses(example, doses):
    farm = example()
    for side in "min", "max":
        farm.stages[f"{side}% premix"] = dict(zip(farm.stages["feed"], doses))
    return farm


def compare_with_coarser_feeder(example, doses):
    """Returns whether --blend-step 5 got a plan."""
    print(example.__name__, doses, flush=True)
    farm = with_doses(example, doses)
    coarse = audit_if_planned(replace(farm, blend_step=5))
    if coarse is None:
        return False  # No blends in steps of 5 may give the doses.

    fine = audit(farm)
    assert fine.cost <= coarse.cost, (float(fine.cost), float(coarse.cost))
    compare({"the default": fine, "--blend-step 5": coarse})
    return True


def falling_row(rng):
    """Multiples of 0.05, some of which may be the same."""
    levels = rng.sample(range(rng.choice([12, 24, 40])), rng.choice([2, 3, 5, 7]))
    levels += rng.choices(levels, k=7 - len(levels))
    return [f"{level * 0.05:.2f}" for level in sorted(levels, reverse=True)]


def with_hidden_doses(rng):
    """Most stages need just the dose of one ingredient that a hidden plan gives them."""
    farm, feeds = farms.plant(rng, 8, 2, 6, steps=1000, blend_step=1)
    dosed = rng.choice([name for name in farm.ingredients if len({feed[name] for feed in feeds.values()}) > 1])
    row = {at: f"{float(100 * feed[dosed]):.3f}" if rng.random() < 0.8 else "" for at, feed in feeds.items()}
    farm.stages[f"min% {dosed}"] = farm.stages[f"max% {dosed}"] = row
    assert all(farm.suits(feed, stage) for stage, feed in feeds.items())
    return farm, feeds


if __name__ == "__main__":
    # These are what --blend-step 5 used to get, where the default got no plan and 109.45 kr.
    for row, most in ("0.9,0.8,0.7,0.7,0.65,0.4,0.35", "112.195"), ("1,0.95,0.85,0.5,0.5,0.4,0.35", "103.845"):
        cost = audit(with_doses(farms.second_example, row.split(","))).cost
        assert cost < Fraction(most), (row, float(cost))

    # The last four are only reached by way of blends that can't give the doses.
    for seed in *range(40), 198, 271, 859, 924:
        print("hidden doses", seed, flush=True)
        farm, feeds = with_hidden_doses(random.Random(seed))
        assert audit(farm).cost <= farm.cost(feeds)

    # With weeks 1 and 4 on the same blend, calcium has to be exactly 7.5, which few recipes give.
    for doses in ["1.75"] * 6 + ["0.05"], ["0.55"] + ["0.10"] * 6:
        assert compare_with_coarser_feeder(farms.second_example, doses)

    rows = [falling_row(random.Random(seed)) for seed in range(int(sys.argv[1]) if sys.argv[1:] else 2)]
    examples = farms.first_example, farms.second_example
    compared = [compare_with_coarser_feeder(examples[at % 2], row) for at, row in enumerate(rows)]
    assert sum(compared) > len(rows) / 2
