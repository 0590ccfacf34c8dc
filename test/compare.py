#!/usr/bin/env python3
"""Compares the runs of farms that differ in a price, their equipment or the order of their rows.

With the argument `all`, it tries more farms, which takes minutes.
"""
import random
import sys
from dataclasses import replace

import farms
from audit import audit
from comparison import compare, just_too_dear, repriced_runs


def compare_variants(farm, more_changes=()):
    """Tries each unused ingredient just above its quote and free, and other equipment and order."""
    run = audit(farm)
    changes = {(name, price) for name, quote in run.quotes.items() for price in (just_too_dear(quote), 0)}
    runs = {"the farm": run, **repriced_runs(farm, sorted(changes.union(more_changes)))}
    runs["half the step"] = audit(replace(farm, step=str(float(farm.step) / 2)))
    runs["the rows reversed"] = audit(replace(farm, ingredients=dict(reversed(farm.ingredients.items()))))
    if farm.blend_step > 1:
        runs["a finer feeder"] = audit(replace(farm, blend_step=1))
    compare(runs)


def compare_varied(seeds):
    for seed in range(seeds):
        print("varied farm", seed, flush=True)
        compare_variants(farms.varied(random.Random(seed), 8, 3, 4, steps=100))


if __name__ == "__main__":
    coarse = farms.first_example("500", "2")
    if sys.argv[1:] == ["all"]:
        compare_variants(coarse, [("oats", 0.3)])
        compare_variants(farms.first_example())
        compare_variants(farms.second_example())
        compare_varied(40)
    else:
        cheaper = [("oats", 0), ("fava beans", 1.3)]
        compare({"the farm": audit(coarse), **repriced_runs(coarse, cheaper)})
        compare_varied(4)
