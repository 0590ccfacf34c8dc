#!/usr/bin/env python3
"""Plans the second example, whose ingredients have steps, leasts and mosts of their own."""
import resource

import farms
from audit import audit
from comparison import compare, repriced_runs

farm = farms.second_example()
run = audit(farm)
assert run.cost < 99 and all(run.quotes.values()), (float(run.cost), run.quotes)

# That's a minute on two cores. The clock would also count the other scripts' turns.
assert resource.getrusage(resource.RUSAGE_CHILDREN).ru_utime < 120

compare({"the farm": run, **repriced_runs(farm, [("oats", 0), ("fish meal", 9)])})
