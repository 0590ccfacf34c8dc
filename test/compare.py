#!/usr/bin/env python3
"""Sets runs side by side. A plan that's printed for one farm often suits a similar one too, and then
it mustn't beat that farm's own plan, or show that one of its quotes is too low.

With the argument `all`, it tries more farms, which takes minutes.
"""
import random
import sys
from dataclasses import replace
from fractions import Fraction
from itertools import permutations

import farms
from audit import audit

# The search promises no optimum, so another run's plan may be cheaper by this much of the cost.
SLACK = Fraction(1, 200)


def can_use(farm, other):
    return (
        all(farm.can_weigh(recipe) for recipe in other.recipes)
        and all(blend in farm.blends() for blend in other.blends)
        and all(farm.suits(feed, stage) for stage, feed in other.feeds.items())
    )


def just_too_dear(quote):
    return 0 if quote is None else quote + Fraction(1, 100)


def savings(run, other):
    """What the other run's plan would save, at this run's prices and just above each quote."""
    yield 1 - run.farm.cost(other.feeds) / run.cost, "at its own prices"
    for name, quote in run.quotes.items():
        price = min(just_too_dear(quote), Fraction(run.farm.ingredients[name]["price"]))
        cost = run.farm.with_price(name, price).cost(other.feeds)
        yield 1 - cost / run.cost, f"with {name} at {float(price)}"


def compare(runs):
    found = [
        (saving, f"{title} loses {float(saving):.3%} to the plan for {other_title}, {where}")
        for (title, run), (other_title, other) in permutations(runs.items(), 2)
        if can_use(run.farm, other)
        for saving, where in savings(run, other)
    ]
    print(max(found)[1], flush=True)
    assert max(found)[0] <= SLACK, "\n".join(text for saving, text in found if saving > SLACK)


def repriced_runs(farm, changes):
    return {f"{name} at {float(price)}": audit(farm.with_price(name, price)) for name, price in changes}


def compare_variants(farm, more_changes=()):
    """Tries each unused ingredient just above its quote and free, and other equipment and order."""
    run = audit(farm)
    changes = {(name, price) for name, quote in run.quotes.items() for price in (just_too_dear(quote), 0)}
    runs = {"the farm": run, **repriced_runs(farm, sorted(changes.union(more_changes)))}
    runs["half the step"] = audit(replace(farm, step=str(float(farm.step) / 2)))
    runs["the rows reversed"] = audit(replace(farm, ingredients=dict(reversed(farm.ingredients.items()))))
    if farm.blend_step > 1:
        runs["a finer feeder"] = audit(replace(farm, blend_step=1))
    compare(runs)


def compare_varied(seeds):
    for seed in range(seeds):
        print("varied farm", seed, flush=True)
        compare_variants(farms.varied(random.Random(seed), 8, 3, 4, steps=100))


if __name__ == "__main__":
    coarse = farms.example("500", "2")
    if sys.argv[1:] == ["all"]:
        compare_variants(coarse, [("oats", 0.3)])
        compare_variants(farms.example("2000", "0.5"))
        compare_variants(farms.example("1000", "5", "weighed_ingredients.csv"))
        compare_varied(40)
    else:
        cheaper = [("oats", 0), ("fava beans", 1.3)]
        compare({"the farm": audit(coarse), **repriced_runs(coarse, cheaper)})
        compare_varied(4)
