"""Checks every figure that the built program prints against the farm, in exact fractions."""
import re
from bisect import bisect_right
from dataclasses import dataclass
from decimal import Decimal
from fractions import Fraction
from itertools import accumulate
from math import ceil, floor, gcd, lcm

import farms
import program


@dataclass
class Run:
    """What the program printed for a farm. The cost is exact."""

    farm: farms.Farm
    recipes: tuple
    blends: list
    feeds: dict
    cost: Fraction
    quotes: dict


def printed_table(section):
    rows = [re.split(r" {2,}", line.strip()) for line in section.splitlines()[2:]]
    table = {row[0]: row[1:] for row in rows}
    assert len(table) == len(rows), section
    return table


def half_up(exact, places):
    return Fraction(floor(exact * 10**places + Fraction(1, 2)), 10**places)


def rounds_to(exact, printed):
    places = len(printed.partition(".")[2])
    return abs(exact - Fraction(printed)) <= Fraction(1, 2 * 10**places)


def in_kg(grams):
    return f"{(Decimal(grams) / 1000).normalize():f}"


def audit_mixing_sheet(farm, silo, section):
    """Returns each ingredient's fraction of the batch, or nothing if the silo isn't needed."""
    if section == f"Silo {silo} isn't needed.":
        return {}

    table = printed_table(section)
    weights = [Fraction(weight) for weight, _ in table.values()]
    recipe = {name: weight / Fraction(farm.batch) for name, weight in zip(table, weights)}
    assert min(weights) > 0 and farm.can_weigh(recipe), section
    assert sum(weights) == Fraction(farm.batch), section

    on_scale = [name for name in farm.ingredients if name in table and not farm.own_step(name)]
    by_hand = [name for name in farm.ingredients if name in table and farm.own_step(name)]
    assert list(table) == on_scale + by_hand, section
    assert [Fraction(table[name][1]) for name in on_scale] == list(accumulate(weights[: len(on_scale)])), section
    assert all(table[name][1] == "by hand" for name in by_hand), section

    batch, price = re.match(rf"Silo {silo}: mixing sheet for (\S+) kg at (\S+) kr/kg\n", section).groups()
    assert Fraction(batch) == Fraction(farm.batch), section
    assert Fraction(price) == half_up(farm.mean(recipe, "price"), 4), section

    steps = [farm.own_step(name) or farm.step for name in farm.ingredients] + [farm.step]
    places = max(len(in_kg(farms.grams(step)).partition(".")[2]) for step in steps)
    printed = [batch] + [cell for cells in table.values() for cell in cells if cell != "by hand"]
    assert all(len(weight.partition(".")[2]) == places for weight in printed), section
    return recipe


def audit_blend(farm, stage, recipes, cells):
    """Returns each ingredient's fraction of the stage's feed."""
    from_a, from_b, eaten, price, cost = (Fraction(cell.rstrip("%")) for cell in cells)
    assert from_a + from_b == 100 and from_a in farm.blends(), stage
    feed = farm.blend(*recipes, from_a)
    assert sum(feed.values()) == 1, stage
    assert farm.suits(feed, stage), stage
    assert eaten == Fraction(farm.stages["feed"][stage]), stage
    assert price == half_up(farm.mean(feed, "price"), 4), stage
    assert cost == half_up(farm.stage_cost(feed, stage), 2), stage
    return feed


def audit_levels(farm, feeds, section):
    table = printed_table(section)
    assert re.split(r" {2,}", section.splitlines()[1].strip()) == list(feeds), section
    assert table.keys() >= set(farm.nutrients()), section
    for column, (stage, feed) in enumerate(feeds.items()):
        for row, cells in table.items():
            assert rounds_to(farm.level(feed, row), cells[column]), (stage, row)
        for row, side, bound in farm.limits(stage):
            assert farms.is_within(Fraction(table[row][column]), side, bound), (stage, row)


def audit_left_out(farm, feeds, section):
    """Returns the price at which each unused ingredient is worth buying, or None for never."""
    unused = [name for name in farm.ingredients if all(feed[name] == 0 for feed in feeds.values())]
    assert (section == "Every ingredient is used.\n") == (not unused), section
    table = printed_table(section)
    assert list(table) == unused, section

    quotes = {}
    for name, (price, fall, quote) in table.items():
        assert Fraction(price) == Fraction(farm.ingredients[name]["price"]), section
        if (fall, quote) == ("-", "not even free"):
            quotes[name] = None
        else:
            quotes[name] = Fraction(quote)
            assert 0 < Fraction(fall) == Fraction(price) - quotes[name], section
            assert quotes[name] >= 0 and quotes[name] * 100 % 1 == 0, section
    return quotes


def dose_warning(farm, name):
    weights, gram = farm.weights(name), Fraction(100, farms.grams(farm.batch))
    for stage in farm.stages["feed"]:
        cells = [farm.stages.get(f"{side}% {name}", {}).get(stage) for side in ("min", "max")]
        if not all(cells):
            continue
        low, high = map(Fraction, cells)
        within = bisect_right(weights, high / gram)
        if within == len(weights):
            continue
        below, above = (weights[within - 1] if within else 0) * gram, weights[within] * gram
        if below < low <= high:
            return (
                f"Warning: the dose of {name} in {stage} falls between two weighing steps, which can cost a lot. "
                f"Lower min% to {floor(100 * below) / 100:.2f} or raise max% to {ceil(100 * above) / 100:.2f}.\n"
            )
    return ""


def step_warning(farm, name):
    own = farms.grams(farm.own_step(name) or 0)
    others = (farms.grams(farm.own_step(other) or farm.step) for other in farm.ingredients if other != name)
    shared = gcd(farms.grams(farm.batch), *others)
    if own % shared == 0:
        return ""
    return (
        f"Warning: {name} can only be used in steps of {in_kg(lcm(own, shared))} kg, "
        "since the other ingredients must make up the batch.\n"
    )


def shared_step_warning(farm, first):
    steps = {name: farms.grams(farm.own_step(name) or 0) for name in farm.ingredients}
    own, batch = steps[first], farms.grams(farm.batch)
    sharing = [name for name in steps if steps[name] == own]
    if not own or sharing[0] != first or not 2 <= len(sharing) < len(steps):
        return ""

    shared = gcd(batch, *(step or farms.grams(farm.step) for step in steps.values() if step != own))
    total = lcm(own, shared)
    maxes = [(row, bound) for stage in farm.stages["feed"] for row, side, bound in farm.limits(stage) if side == "max"]
    alone = [{**dict.fromkeys(steps, 0), name: Fraction(total, batch)} for name in sharing]
    if own % shared == 0 or not all(any(farm.level(feed, row) > bound for row, bound in maxes) for feed in alone):
        return ""
    return (
        f"Warning: {' + '.join(sharing)} must be a multiple of {in_kg(total)} kg, "
        "since the other ingredients must make up the batch. Give a cheap ingredient the same step kg.\n"
    )


def audit_warnings(farm, output):
    """Returns the output that comes before the warnings."""
    kinds = dose_warning, step_warning, shared_step_warning
    lines = "".join(warning(farm, name) for warning in kinds for name in farm.ingredients)
    ending = lines and "\n" + lines
    assert output.endswith(ending), (output, ending)
    report = output.removesuffix(ending)
    assert "Warning" not in report, output
    return report


def audit_report(farm, output):
    silo_a, silo_b, blends, total, levels, left_out = audit_warnings(farm, output).split("\n\n")
    recipes = audit_mixing_sheet(farm, "A", silo_a), audit_mixing_sheet(farm, "B", silo_b)

    table = printed_table(blends)
    assert list(table) == list(farm.stages["feed"]), blends
    feeds = {stage: audit_blend(farm, stage, recipes, cells) for stage, cells in table.items()}
    from_a = [int(cells[0].rstrip("%")) for cells in table.values()]
    assert from_a[0] >= 50 and bool(recipes[1]) == (min(from_a) < 100), blends

    cost = farm.cost(feeds)
    assert Fraction(re.fullmatch(r"Cost per piglet: (\S+) kr", total)[1]) == half_up(cost, 2), total
    audit_levels(farm, feeds, levels)
    return Run(farm, recipes, from_a, feeds, cost, audit_left_out(farm, feeds, left_out))


def audit(farm):
    """Runs the program on a farm that has to get a plan."""
    outcome = program.run(farm)
    assert outcome.returncode == program.PLAN, outcome.stderr
    return audit_report(farm, outcome.stdout)


def audit_if_planned(farm):
    """Returns None if the program finds no plan."""
    outcome = program.run(farm)
    return audit_report(farm, outcome.stdout) if outcome.returncode == program.PLAN else None
