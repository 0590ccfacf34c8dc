"""Sets runs side by side. A plan that's printed for one farm often suits a similar one too, and then
it mustn't beat that farm's own plan, or show that one of its quotes is too low.
"""
from fractions import Fraction
from itertools import permutations

from audit import audit

# The search promises no optimum, so another run's plan may be cheaper by this much of the cost.
SLACK = Fraction(1, 200)


def can_use(farm, other):
    return (
        all(farm.can_weigh(recipe) for recipe in other.recipes)
        and all(blend in farm.blends() for blend in other.blends)
        and all(farm.suits(feed, stage) for stage, feed in other.feeds.items())
    )


def just_too_dear(quote):
    return 0 if quote is None else quote + Fraction(1, 100)


def savings(run, other):
    """What the other run's plan would save, at this run's prices and just above each quote."""
    yield 1 - run.farm.cost(other.feeds) / run.cost, "at its own prices"
    for name, quote in run.quotes.items():
        price = min(just_too_dear(quote), Fraction(run.farm.ingredients[name]["price"]))
        cost = run.farm.with_price(name, price).cost(other.feeds)
        yield 1 - cost / run.cost, f"with {name} at {float(price)}"


def compare(runs):
    found = [
        (saving, f"{title} loses {float(saving):.3%} to the plan for {other_title}, {where}")
        for (title, run), (other_title, other) in permutations(runs.items(), 2)
        if can_use(run.farm, other)
        for saving, where in savings(run, other)
    ]
    print(max(found)[1], flush=True)
    assert max(found)[0] <= SLACK, "\n".join(text for saving, text in found if saving > SLACK)


def repriced_runs(farm, changes):
    return {f"{name} at {float(price)}": audit(farm.with_price(name, price)) for name, price in changes}
