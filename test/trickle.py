#!/usr/bin/env python3
"""Plans farms that aren't small for a feeder with a least share. The audit refuses any trickle."""
import random
from dataclasses import replace

import farms
from audit import audit
from comparison import compare


def with_any_least_share(seed):
    """The farm's limits are drawn around blends that ignore its least share."""
    rng = random.Random(seed)
    least_share = rng.choice([5, 10, 20, 30, 40, 45, 50])
    return replace(farms.planted(rng, 10, 4, 7), least_share=least_share)


# With a trickle in week 5, these cost 97.83 and 99.47 kr.
for farm, most in (farms.first_example(), 98), (farms.second_example(batch="2000"), 99.6):
    runs = {least: audit(replace(farm, least_share=least)) for least in (10, 20)}
    assert runs[10].cost < most, float(runs[10].cost)
    compare(runs)

# Rounding each trickle to the nearest blend finds no plan for these.
for seed in 493, 610, 649, 787, 934, 1069, 1303, 1402, 1432, 1609, 1750:
    print("planted farm", seed, flush=True)
    audit(with_any_least_share(seed))

# A least share that rules out no blend changes nothing.
for seed in range(8):
    print("varied farm", seed, flush=True)
    farm = farms.varied(random.Random(seed), 8, 3, 4, steps=400)
    assert replace(audit(replace(farm, least_share=min(farm.blend_step, 50))), farm=farm) == audit(farm)
