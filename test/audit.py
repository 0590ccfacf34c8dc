#!/usr/bin/env python3
"""Checks what the built program prints against the farmer's sheets, in exact fractions.

With arguments, as in `audit.py SEEDS INGREDIENTS NUTRIENTS STAGES`, it tries farms of that size.
"""
import csv
import os
import random
import re
import subprocess
import sys
from fractions import Fraction
from math import ceil, floor
from pathlib import Path


def read_sheet(path):
    header, *rows = csv.reader(Path(path).read_text().splitlines())
    return {row[0]: dict(zip(header[1:], row[1:])) for row in rows}


def write_sheet(path, rows):
    Path(path).write_text("".join(",".join(map(str, row)) + "\n" for row in rows))


def printed_table(section):
    rows = [re.split(r" {2,}", line.strip()) for line in section.splitlines()[2:]]
    return {row[0]: row[1:] for row in rows}


def rounds_to(exact, printed):
    places = len(printed.partition(".")[2])
    return abs(exact - Fraction(printed)) <= Fraction(1, 2 * 10**places)


def audit(ingredients_path, stages_path, batch, step):
    command = [os.environ["PROGRAM"], ingredients_path, stages_path, "--batch", batch, "--step", step]
    output = subprocess.run(command, stdout=subprocess.PIPE, text=True, check=True).stdout
    silo_a, silo_b, blends, total, levels, _ = output.split("\n\n")
    ingredients, stages = read_sheet(ingredients_path), read_sheet(stages_path)

    recipes = []
    for section in silo_a, silo_b:
        recipe = {name: Fraction(cells[0]) for name, cells in printed_table(section).items()}
        assert all(weight % Fraction(step) == 0 for weight in recipe.values()), section
        assert sum(recipe.values()) == Fraction(batch) or "isn't needed" in section, section
        recipes.append(recipe)

    cost = 0
    for column, (stage, eaten) in enumerate(stages["feed"].items()):
        feed = dict.fromkeys(ingredients, 0)
        for recipe, percent in zip(recipes, printed_table(blends)[stage]):
            for name, weight in recipe.items():
                feed[name] += weight / Fraction(batch) * Fraction(percent.rstrip("%")) / 100
        assert sum(feed.values()) == 1, stage

        def mean(heading):
            return sum(part * Fraction(ingredients[name][heading]) for name, part in feed.items())

        cost += Fraction(eaten) * mean("price")
        for label, cells in stages.items():
            keyword, _, name = label.partition(" ")
            if keyword == "feed" or not cells[stage]:
                continue
            if keyword == "bar":
                assert feed[name] == 0, (stage, label)
                continue
            level, row = (100 * feed[name], f"% {name}") if "%" in keyword else (mean(name), name)
            bound = Fraction(cells[stage])
            assert level >= bound if keyword.startswith("min") else level <= bound, (stage, label)
            assert rounds_to(level, printed_table(levels)[row][column]), (stage, label)

    assert rounds_to(cost, total.split()[-2]), total


def plant_farm(rng, ingredient_count, nutrient_count, stage_count):
    """Writes sheets whose limits are drawn around a hidden plan, in thousandths of a batch."""
    units = [10 ** rng.randint(-2, 5) for _ in range(nutrient_count)]
    contents = [
        [f"{rng.random() ** 4 * unit:.6f}" for unit in units] for _ in range(ingredient_count)
    ]
    rows = [["name", "price"] + [f"n{at}" for at in range(nutrient_count)]]
    rows += [[f"i{at}", f"{rng.uniform(1, 20):.2f}"] + row for at, row in enumerate(contents)]
    write_sheet("ingredients.csv", rows)

    def recipe():
        chosen = rng.sample(range(ingredient_count), ingredient_count // 2)
        steps = rng.choices(chosen, [rng.random() for _ in chosen], k=1000)
        return [steps.count(at) for at in range(ingredient_count)]

    a, b = recipe(), recipe()
    blends = [100, 0] + [rng.randint(0, 100) for _ in range(stage_count - 2)]
    rng.shuffle(blends)
    feeds = [[Fraction(x * p + y * (100 - p), 100_000) for x, y in zip(a, b)] for p in blends]

    rows = [["stage"] + [f"s{at}" for at in range(stage_count)]]
    rows.append(["feed"] + [rng.randint(1, 12) for _ in feeds])
    for at in range(nutrient_count):
        levels = [sum(p * Fraction(row[at]) for p, row in zip(feed, contents)) for feed in feeds]
        rows.append([f"min n{at}"] + [f"{floor(level * 970_000)}e-6" for level in levels])
        if rng.random() < 0.5:
            rows.append([f"max n{at}"] + [f"{ceil(level * 1_030_000)}e-6" for level in levels])
    for at in range(ingredient_count):
        bars = ["yes" if feed[at] == 0 and rng.random() < 0.3 else "" for feed in feeds]
        rows.append([f"bar i{at}"] + bars)
    write_sheet("stages.csv", rows)


def audit_planted(seeds, *size):
    for seed in range(seeds):
        print("planted farm", seed, flush=True)
        plant_farm(random.Random(seed), *size)
        audit("ingredients.csv", "stages.csv", "500", "0.5")


if len(sys.argv) > 1:
    audit_planted(*map(int, sys.argv[1:]))
else:
    example = Path(__file__).parent.parent / "example"
    for batch, step in ("2000", "0.5"), ("100000", "0.001"):
        audit(example / "ingredients.csv", example / "stages.csv", batch, step)
    audit_planted(12, 12, 6, 5)
