#!/usr/bin/env python3
"""Audits the reports of the first example, and of drawn farms with every kind of row and option.

With arguments, as in `figures.py SEEDS INGREDIENTS NUTRIENTS STAGES`, it tries farms of that size.
"""
import random
import sys

import farms
from audit import audit


def audit_planted(seeds, *size):
    for seed in range(seeds):
        print("planted farm", seed, flush=True)
        audit(farms.planted(random.Random(seed), *size))


def audit_varied(seeds):
    for seed in range(seeds):
        print("varied farm", seed, flush=True)
        audit(farms.varied(random.Random(seed), 8, 3, 4, steps=400))


def audit_quotes(seeds):
    """These farms are so small that a cheaper plan can be looked for by trying them all."""
    quote_count = 0
    for seed in range(seeds):
        print("tiny farm", seed, flush=True)
        farm = farms.varied(random.Random(seed), 4, 1, 2, steps=4)
        run = audit(farm)
        for name, price in run.quotes.items():
            if price is not None:
                assert farm.with_price(name, price).has_plan_using(name, under=run.cost), name
                quote_count += 1
    assert quote_count >= seeds / 2


if __name__ == "__main__":
    if len(sys.argv) > 1:
        audit_planted(*map(int, sys.argv[1:]))
    else:
        for batch, step in ("2000", "0.5"), ("600", "1"), ("100000", "0.001"):
            audit(farms.first_example(batch, step))
        audit_planted(12, 12, 6, 5)
        audit_varied(24)
        audit_quotes(24)
