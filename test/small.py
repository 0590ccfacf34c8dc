#!/usr/bin/env python3
"""Plans small farms by trying every pair of recipes. The program has to match that exactly: in whether
there's a plan, in its cost, and in every quote.

With an argument, it tries that many farms of each size.
"""
import random
import sys
from bisect import bisect_left, bisect_right
from fractions import Fraction
from itertools import combinations_with_replacement, product
from math import ceil, floor

import farms
from audit import audit_if_planned
from comparison import just_too_dear

# The most weighing steps that a small farm may have, by its number of ingredients.
MOST_STEPS = {1: 60, 2: 60, 3: 60, 4: 20, 5: 12}


def draw(rng, ingredient_count, steps):
    """The limits lie around blends of two recipes that needn't be whole steps, so there may be no plan."""
    names = [f"i{at}" for at in range(ingredient_count)]
    ingredients = {
        name: {"price": f"{rng.uniform(1, 9):.{rng.choice([0, 2, 4])}f}"}
        | {f"n{at}": str(rng.randint(-5, 100)) for at in range(3)}
        for name in names
    }
    farm = farms.Farm(ingredients, {}, str(25 * steps), "25", rng.choice([1, 1, 1, 2, 5, 25, 100]))

    def recipe():
        drawn = rng.choices(rng.sample(names, min(ingredient_count, 3)), k=17)
        return {name: Fraction(drawn.count(name), 17) for name in names}

    a, b = recipe(), recipe()
    feeds = {f"s{at}": farm.blend(a, b, rng.choice([0, 100, rng.randrange(100)])) for at in range(rng.randint(1, 6))}

    def row(chance, cell):
        return {stage: str(cell(feed)) if rng.random() < chance else "" for stage, feed in feeds.items()}

    farm.stages["feed"] = row(1, lambda _: rng.randint(1, 9))
    for name in farm.nutrients():
        farm.stages[f"min {name}"] = row(0.8, lambda feed: floor(farm.mean(feed, name)) - rng.randint(0, 6))
        farm.stages[f"max {name}"] = row(0.4, lambda feed: ceil(farm.mean(feed, name)) + rng.randint(0, 6))
    for name in names:
        farm.stages[f"min% {name}"] = row(0.1, lambda feed: floor(100 * feed[name]))
        farm.stages[f"max% {name}"] = row(0.2, lambda feed: ceil(100 * feed[name]))
        farm.stages[f"bar {name}"] = row(0.3, lambda feed: "no" if feed[name] else "yes")
    return farm


def draw_weighed(rng, ingredient_count, steps):
    """Every step is a multiple of 25 kg, so the farm is still small. An ingredient's needn't divide the batch."""
    farm = draw(rng, ingredient_count, steps)
    farm.step = str(25 * rng.choice([each for each in (1, 2, 3, 4) if steps % each == 0]))
    for cells in farm.ingredients.values():
        least = rng.choice([0, 0, rng.randint(0, 10 * steps)])
        cells["step kg"] = rng.choice(["", "", "25", "25", "50", "75"])
        cells["least kg"] = str(least or rng.choice(["", "0"]))
        cells["most kg"] = rng.choice(["", "", str(least + rng.randint(0, 30 * steps))])
    return farm


def draw_with_least_share(rng, ingredient_count, steps):
    farm = rng.choice([draw, draw, draw_weighed])(rng, ingredient_count, steps)
    farm.least_share = rng.randint(2, 50)
    return farm


def margins(farm, recipe, stage, steps):
    """How far the recipe is inside each of the stage's limits and bars, scaled to whole numbers."""
    inside = [-recipe[name] for keyword, name, _ in farm.demands(stage) if keyword == "bar"]
    for row, side, bound in farm.limits(stage):
        inside.append((farm.level(recipe, row) - bound) * (1 if side == "min" else -1))
    return [int(margin * steps * 10**6) for margin in inside]


def blend_range(margins_a, margins_b, blends):
    """The lowest and highest blends that suit a stage, or None."""
    low, high = 0, 100
    for a, b in zip(margins_a, margins_b):
        if a < 0 and b < 0:
            return None
        if a < 0:
            high = min(high, 100 * b // (b - a))
        if b < 0:
            low = max(low, -(100 * b // (a - b)))
    first, last = bisect_left(blends, low), bisect_right(blends, high) - 1
    return (blends[first], blends[last]) if first <= last else None


def all_diets(farm):
    """The kg of each ingredient that a piglet eats, in every plan that's the cheapest of its recipes at
    some prices. Those give every stage its lowest blend, or every stage its highest."""
    steps = farms.grams(farm.batch) // farm.common_step()
    eaten = {stage: int(cell) for stage, cell in farm.stages["feed"].items()}
    recipes = []
    for chosen in combinations_with_replacement(farm.ingredients, steps):
        counts = [chosen.count(name) for name in farm.ingredients]
        recipe = {name: Fraction(count, steps) for name, count in zip(farm.ingredients, counts)}
        if farm.can_weigh(recipe):
            recipes.append((counts, [margins(farm, recipe, stage, steps) for stage in eaten]))

    diets, allowed = set(), farm.blends()
    for (a, margins_a), (b, margins_b) in combinations_with_replacement(recipes, 2):
        ranges = []
        for pair in zip(margins_a, margins_b):
            ranges.append(blend_range(*pair, allowed))
            if ranges[-1] is None:
                break
        else:
            for blends in zip(*ranges):
                from_a = sum(kg * blend for kg, blend in zip(eaten.values(), blends))
                from_b = 100 * sum(eaten.values()) - from_a
                diets.add(tuple(from_a * in_a + from_b * in_b for in_a, in_b in zip(a, b)))
    return diets, Fraction(1, 100 * steps)


def least_cost(farm, diets, unit):
    prices = [int(Fraction(row["price"]) * 10_000) for row in farm.ingredients.values()]
    return min(sum(map(int.__mul__, diet, prices)) for diet in diets) * unit / 10_000


def fault_in(farm):
    diets, unit = all_diets(farm)
    run = audit_if_planned(farm)
    if run is None:
        return "no plan" if diets else None

    if run.cost != least_cost(farm, diets, unit):
        return "not the cheapest"
    for name, quote in run.quotes.items():
        if quote is not None and least_cost(farm.with_price(name, quote), diets, unit) >= run.cost:
            return f"{name} is quoted too high"
        if least_cost(farm.with_price(name, just_too_dear(quote)), diets, unit) < run.cost:
            return f"{name} is quoted too low"
    return None


def cases(seeds):
    """Farms of the largest size take seconds each here, so most are smaller."""
    for ingredient_count, most in MOST_STEPS.items():
        for seed, kind in product(range(seeds), (draw, draw_weighed, draw_with_least_share)):
            rng = random.Random(seed)
            steps = most if seed % 60 == 0 else rng.randint(1, most // 2)
            yield (kind.__name__, ingredient_count, seed), kind(rng, ingredient_count, steps)


if __name__ == "__main__":
    seeds = int(sys.argv[1]) if len(sys.argv) > 1 else 60
    faults = {case: fault for case, farm in cases(seeds) if (fault := fault_in(farm))}
    assert not faults, faults
