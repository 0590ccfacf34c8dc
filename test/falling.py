#!/usr/bin/env python3
"""Plans the examples with a fixed dose of premix that falls from week to week."""
import farms
from audit import audit

FIRST = "2000", "0.5"
SECOND = "1000", "5", "weighed_ingredients.csv"


def with_doses(example, doses):
    farm = farms.example(*example)
    for side in "min", "max":
        farm.stages[f"{side}% premix"] = dict(zip(farm.stages["feed"], doses))
    return farm


if __name__ == "__main__":
    # These are what --blend-step 5 used to get, where the default got no plan and 109.45 kr.
    for row, most in ("0.9,0.8,0.7,0.7,0.65,0.4,0.35", 112.195), ("1,0.95,0.85,0.5,0.5,0.4,0.35", 103.845):
        cost = audit(with_doses(SECOND, row.split(","))).cost
        assert cost < most, (row, float(cost))
