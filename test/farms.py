"""Farms for the scripts to try, and what the spec says of their feeds, in exact fractions."""
import csv
from dataclasses import dataclass, replace
from fractions import Fraction
from itertools import combinations_with_replacement
from math import ceil, floor, gcd, lcm
from pathlib import Path

WEIGHING_COLUMNS = "step kg", "least kg", "most kg"


def grams(kg):
    return int(Fraction(kg) * 1000)


def is_within(level, side, bound):
    return level >= bound if side == "min" else level <= bound


def allowed_blends(blend_step, least_share):
    trickles = range(1, least_share)
    return [from_a for from_a in range(0, 101, blend_step) if from_a not in trickles and 100 - from_a not in trickles]


@dataclass
class Farm:
    """Each sheet is its cells' texts, by row and then column. A feed is each ingredient's fraction."""

    ingredients: dict
    stages: dict
    batch: str
    step: str
    blend_step: int = 1
    is_danish: bool = False
    least_share: int = 1

    def save(self, folder):
        """Writes the sheets, and returns the arguments for a run in that folder."""
        separator, mark = ";," if self.is_danish else ",."
        for path, sheet in ("ingredients.csv", self.ingredients), ("stages.csv", self.stages):
            rows = [["name", *next(iter(sheet.values()))]]
            rows += [[label, *cells.values()] for label, cells in sheet.items()]
            lines = [separator.join(cell.replace(".", mark) for cell in row) for row in rows]
            Path(folder, path).write_text("\n".join(lines) + "\n")
        blending = [] if self.blend_step == 1 else ["--blend-step", str(self.blend_step)]
        blending += [] if self.least_share == 1 else ["--least-share", str(self.least_share)]
        return ["ingredients.csv", "stages.csv", "--batch", self.batch, "--step", self.step, *blending]

    def with_price(self, name, price):
        row = {**self.ingredients[name], "price": f"{float(price):.4f}"}
        return replace(self, ingredients={**self.ingredients, name: row})

    def nutrients(self):
        headings = list(next(iter(self.ingredients.values())))[1:]
        return [heading for heading in headings if heading not in WEIGHING_COLUMNS]

    def own_step(self, name):
        return self.ingredients[name].get("step kg", "")

    def weights(self, name):
        """The grams of the ingredient that a recipe may have, apart from 0."""
        row, step = self.ingredients[name], grams(self.own_step(name) or self.step)
        least, most = grams(row.get("least kg") or 0), grams(row.get("most kg") or self.batch)
        return range(max(-(-least // step), 1) * step, min(most, grams(self.batch)) + 1, step)

    def can_weigh(self, recipe):
        weights = {name: part * grams(self.batch) for name, part in recipe.items() if part}
        return all(weight % 1 == 0 and int(weight) in self.weights(name) for name, weight in weights.items())

    def common_step(self):
        return gcd(grams(self.step), *(grams(self.own_step(name) or 0) for name in self.ingredients))

    def blends(self):
        return allowed_blends(self.blend_step, self.least_share)

    def blend(self, a, b, from_a):
        share = Fraction(from_a) / 100
        return {name: a.get(name, 0) * share + b.get(name, 0) * (1 - share) for name in self.ingredients}

    def mean(self, feed, heading):
        return sum(part * Fraction(self.ingredients[name][heading]) for name, part in feed.items())

    def stage_cost(self, feed, stage):
        return Fraction(self.stages["feed"][stage]) * self.mean(feed, "price")

    def cost(self, feeds):
        return sum(self.stage_cost(feed, stage) for stage, feed in feeds.items())

    def level(self, feed, row):
        """The row is a nutrient, or an ingredient's percentage, as in "% barley"."""
        return 100 * feed[row[2:]] if row.startswith("% ") else self.mean(feed, row)

    def demands(self, stage):
        for label, cells in self.stages.items():
            keyword, _, name = label.partition(" ")
            if keyword != "feed" and cells[stage] not in ("", "no"):
                is_bar = keyword == "bar" or (keyword == "max%" and Fraction(cells[stage]) == 0)
                yield "bar" if is_bar else keyword, name, cells[stage]

    def limits(self, stage):
        for keyword, name, cell in self.demands(stage):
            if keyword != "bar":
                yield f"% {name}" if "%" in keyword else name, keyword[:3], Fraction(cell)

    def suits(self, feed, stage):
        if any(feed[name] != 0 for keyword, name, _ in self.demands(stage) if keyword == "bar"):
            return False
        return all(is_within(self.level(feed, row), *limit) for row, *limit in self.limits(stage))

    def has_plan_using(self, ingredient, under):
        """Tries every pair of recipes, with each stage's cheapest blend of them."""
        steps = int(Fraction(self.batch) / Fraction(self.step))
        recipes = [
            {name: Fraction(chosen.count(name), steps) for name in chosen}
            for chosen in combinations_with_replacement(self.ingredients, steps)
        ]
        for a, b in combinations_with_replacement(recipes, 2):
            if ingredient not in a and ingredient not in b:
                continue
            feeds = [self.blend(a, b, from_a) for from_a in self.blends()]
            feeds.sort(key=lambda feed: self.mean(feed, "price"))
            fed = {
                stage: next((feed for feed in feeds if self.suits(feed, stage)), None)
                for stage in self.stages["feed"]
            }
            if all(fed.values()) and any(feed[ingredient] for feed in fed.values()):
                if self.cost(fed) < under:
                    return True
        return False


def read_example(ingredients, batch, step):
    def read(name):
        path = Path(__file__).parent.parent / "example" / name
        header, *rows = csv.reader(path.read_text().splitlines())
        return {row[0]: dict(zip(header[1:], row[1:])) for row in rows}

    return Farm(read(ingredients), read("stages.csv"), batch, step)


def first_example(batch="2000", step="0.5"):
    return read_example("ingredients.csv", batch, step)


def second_example(batch="1000", step="5"):
    """Its ingredients have steps, leasts and mosts of their own."""
    return read_example("weighed_ingredients.csv", batch, step)


def plant(rng, ingredient_count, nutrient_count, stage_count, steps, blend_step, weigh=None, least_share=1):
    """Returns a farm whose limits are drawn around a hidden plan, and that plan's feeds."""
    units = {f"n{at}": 10 ** rng.randint(-2, 5) for at in range(nutrient_count)}
    contents = [
        {name: f"{rng.random() ** 4 * unit:.6f}" for name, unit in units.items()}
        for _ in range(ingredient_count)
    ]
    names = [f"i{at}" for at in range(ingredient_count)]
    ingredients = {name: {"price": f"{rng.uniform(1, 20):.2f}", **row} for name, row in zip(names, contents)}
    farm = Farm(ingredients, {}, str(steps / 2), "0.5", blend_step, least_share=least_share)

    def recipe():
        chosen = rng.sample(names, ingredient_count // 2)
        drawn = rng.choices(chosen, [rng.random() for _ in chosen], k=steps)
        return {name: Fraction(drawn.count(name), steps) for name in names}

    a, b = recipe(), recipe()
    if weigh:
        weigh(rng, farm, [a, b])
    blends = [100, 0] + [rng.choice(farm.blends()) for _ in range(stage_count - 2)]
    rng.shuffle(blends)
    feeds = {f"s{at}": farm.blend(a, b, from_a) for at, from_a in enumerate(blends)}

    farm.stages["feed"] = {stage: str(rng.randint(1, 12)) for stage in feeds}
    for name in units:
        levels = {stage: farm.mean(feed, name) for stage, feed in feeds.items()}
        farm.stages[f"min {name}"] = {at: f"{floor(level * 970_000)}e-6" for at, level in levels.items()}
        if rng.random() < 0.5:
            farm.stages[f"max {name}"] = {at: f"{ceil(level * 1_030_000)}e-6" for at, level in levels.items()}
    for name in names:
        farm.stages[f"bar {name}"] = {
            stage: "yes" if feed[name] == 0 and rng.random() < 0.3 else "" for stage, feed in feeds.items()
        }
    return farm, feeds


def weigh_by_hand(rng, farm, recipes):
    """Gives ingredients finer and coarser steps, leasts and mosts, and fits the recipes to them."""
    batch, step = grams(farm.batch), grams(farm.step)
    own = {name: rng.choice([step, step, step // 10, step // 4, 3 * step, 10 * step]) for name in farm.ingredients}
    for recipe in recipes:
        filler = rng.choice([name for name in recipe if recipe[name]])
        own[filler] = min(own[filler], step)
    for recipe in recipes:
        # The finest ingredient makes up the batch.
        finest, *others = sorted((name for name in recipe if recipe[name]), key=own.get)
        for name in others:
            unit = lcm(own[name], own[finest])
            recipe[name] = Fraction(recipe[name] * batch * rng.randint(90, 100) // (100 * unit) * unit, batch)
        recipe[finest] += 1 - sum(recipe.values())

    for name, cells in farm.ingredients.items():
        weights = [int(recipe[name] * batch) for recipe in recipes if recipe[name]] or [batch // 10]
        cells["step kg"] = "" if own[name] == step else f"{own[name]}e-3"
        cells["least kg"] = rng.choice(["", f"{int(min(weights) * rng.uniform(0.5, 1))}e-3"])
        cells["most kg"] = rng.choice(["", f"{ceil(max(weights) * rng.uniform(1, 1.5))}e-3"])
    assert all(farm.can_weigh(recipe) for recipe in recipes)


def planted(rng, *size):
    return plant(rng, *size, steps=1000, blend_step=1)[0]


def varied(rng, *size, steps):
    """A planted farm that also has every other kind of row and option, in either notation."""
    farm, feeds = plant(rng, *size, steps, blend_step=rng.choice([5, 10, 20, 25, 50, 100]))
    farm.is_danish = rng.random() < 0.5

    def row(cell):
        return {stage: cell(feed) if rng.random() < 0.3 else "" for stage, feed in feeds.items()}

    farm.stages["feed"] = {stage: f"{rng.uniform(0.5, 12):.3f}" for stage in feeds}
    for name, cells in farm.ingredients.items():
        cells["price"] += rng.choice(["", "5", "01"])
        farm.stages[f"min% {name}"] = row(lambda feed: f"{floor(feed[name] * 900) / 10}")
        farm.stages[f"max% {name}"] = row(lambda feed: f"{min(ceil(feed[name] * 1100) / 10, 100)}")
        bars = farm.stages[f"bar {name}"]
        bars.update({stage: cell or rng.choice(["", "no"]) for stage, cell in bars.items()})
    return farm


def with_few_ingredients(rng, bar_chance=0.3, least_share=1):
    """Returns a farm whose scale is too fine for it to be small, and the feeds of a plan that suits it."""
    names = [f"i{at}" for at in range(rng.randint(2, 5))]
    nutrients = [f"n{at}" for at in range(rng.randint(1, 2))]
    ingredients = {
        name: {"price": f"{rng.uniform(1, 9):.2f}", **{each: str(rng.randint(0, 100)) for each in nutrients}}
        for name in names
    }
    farm = Farm(ingredients, {}, "1000", "0.5", rng.choice([1, 5, 10]), least_share=least_share)

    def recipe(chosen):
        drawn = rng.choices(chosen, k=10)
        return {name: Fraction(drawn.count(name), 10) for name in names}

    in_a = rng.randrange(1, len(names))
    a, b = recipe(names[:in_a]), recipe(names[in_a:])
    blends = [rng.choice([0, 100, rng.choice(farm.blends())]) for _ in range(rng.randint(3, 10))]
    feeds = {f"s{at}": farm.blend(a, b, from_a) for at, from_a in enumerate(blends)}

    farm.stages["feed"] = {stage: str(rng.randint(1, 9)) for stage in feeds}
    for name in nutrients:
        levels = {stage: farm.mean(feed, name) for stage, feed in feeds.items()}
        farm.stages[f"min {name}"] = {at: str(floor(level * rng.uniform(0.8, 0.99))) for at, level in levels.items()}
    for name in names:
        farm.stages[f"bar {name}"] = {
            stage: "yes" if feed[name] == 0 and rng.random() < bar_chance else "" for stage, feed in feeds.items()
        }
    return farm, feeds
