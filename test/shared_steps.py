#!/usr/bin/env python3
"""Draws farms whose ingredients share steps. With or without a plan, the warnings have to be just
those that the audit works out."""
import random
from collections import Counter

import farms
import program
from audit import audit_warnings


def with_shared_steps(rng):
    """The figures are few and round, so that many limits are only just reached."""
    steps = rng.sample(["", "0.001", "0.5", "0.50", "1", "2", "3", "4", "5", "10", "30"], rng.randint(1, 4))
    steps = rng.choices(steps, k=rng.randint(2, 7))
    if rng.random() < 0.3:
        steps = rng.sample(["10", "2", "2", "5", "5"], 5)  # Both groups may be warned of.
    ingredients = {
        f"i{at}": {
            "price": str(rng.randint(1, 9)),
            "step kg": step,
            "n": rng.choice(["-20", "0", "10", "20", "40", "100"]),
        }
        for at, step in enumerate(steps)
    }

    def row(*cells):
        return {stage: rng.choice(cells) if rng.random() < 0.4 else "" for stage in ("early", "late")}

    stages = {"feed": {"early": "2", "late": "10"}, "min n": row("1"), "max n": row("-1", "0", "5", "10", "20")}
    for name in ingredients:
        stages[f"min% {name}"] = row("", "", "1")
        stages[f"max% {name}"] = row("0", "2", "5", "10", "24.9", "25", "50", "100")
        stages[f"bar {name}"] = row("no", "yes")
    return farms.Farm(ingredients, stages, rng.choice(["20", "40"]), rng.choice(["2", "5", "10"]), blend_step=50)


def with_trace_minerals():
    farm = farms.second_example()
    blank = {heading: "0" if heading in farm.nutrients() else "" for heading in farm.ingredients["salt"]}
    for name, price in ("selenite", "400"), ("iodate", "300"):
        farm.ingredients[name] = {**blank, "price": price, "step kg": "0.001"}
    for nutrient, source, content, most in ("selenium", "selenite", "45000", "0.5"), ("iodine", "iodate", "62000", "1"):
        for name, cells in farm.ingredients.items():
            cells[nutrient] = content if name == source else "0"
        for side, bound in ("min", "0.3"), ("max", most):
            farm.stages[f"{side} {nutrient}"] = dict.fromkeys(farm.stages["feed"], bound)
    return farm


def audited_output(farm):
    outcome = program.run(farm)
    output = outcome.stdout + outcome.stderr
    audit_warnings(farm, output)
    return outcome.returncode, output


seen = Counter()
for seed in range(1500):
    print("farm", seed, flush=True)
    exit_code, output = audited_output(with_shared_steps(random.Random(seed)))
    seen[exit_code, output.count("must be a multiple")] += 1
assert all(seen[exit_code, count] for exit_code in (program.PLAN, program.NO_PLAN) for count in (0, 1, 2)), seen

assert "Warning: selenite + iodate must be a multiple of 0.1 kg" in audited_output(with_trace_minerals())[1]
