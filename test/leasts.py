#!/usr/bin/env python3
"""Plans farms cut from the second example, in batches so small that a least is up to half of one.
Neither the order of the ingredients nor a bar on one that isn't used may save anything to speak of.
"""
import random
from dataclasses import replace
from math import inf

import farms
from audit import audit_if_planned
from comparison import SLACK

ALWAYS = ["wheat", "barley", "soybean meal", "vegetable oil", "limestone", "premix"]
SOMETIMES = ["oats", "maize", "soy concentrate", "rapeseed meal", "fava beans", "fish meal", "whey powder"]


def cut_from_the_example(rng):
    farm = farms.second_example(rng.choice(["100", "100", "125", "150", "200"]), "1")
    kept = ALWAYS + rng.sample(SOMETIMES, rng.randint(1, 4))
    farm.ingredients = {name: cells for name, cells in farm.ingredients.items() if name in kept}
    for cells in farm.ingredients.values():
        cells["price"] = f"{float(cells['price']) * rng.uniform(0.7, 1.3):.2f}"

    weeks = sorted(rng.sample(list(farm.stages["feed"]), rng.randint(2, 4)))
    farm.stages = {
        label: {week: cells[week] for week in weeks}
        for label, cells in farm.stages.items()
        if label.partition(" ")[2] in ["", "energy", "protein", "calcium", *kept]
    }
    farm.stages["max% premix"] = dict.fromkeys(weeks, "1")
    return farm


def cost_and_unused(farm):
    run = audit_if_planned(farm)
    if run is None:
        return inf, [name for name in farm.ingredients if name in SOMETIMES]
    return run.cost, list(run.quotes)


def with_bar(farm, name):
    return replace(farm, stages={**farm.stages, f"bar {name}": dict.fromkeys(farm.stages["feed"], "yes")})


def costs_of_variants(seed):
    """The costs with the ingredients in each order, and then with a bar."""
    rng = random.Random(seed)
    farm = cut_from_the_example(rng)
    cost, unused = cost_and_unused(farm)
    variants = [replace(farm, ingredients=dict(reversed(farm.ingredients.items())))]
    variants += [with_bar(farm, name) for name in rng.sample(unused, min(len(unused), 1))]
    return [cost] + [cost_and_unused(variant)[0] for variant in variants]


found = {seed: costs_of_variants(seed) for seed in range(100)}
beaten = {
    seed: [float(cost) for cost in costs] for seed, costs in found.items() if max(costs[:2]) * (1 - SLACK) > min(costs)
}
assert not beaten, beaten
assert sum(min(costs) < inf for costs in found.values()) > len(found) / 2, found
