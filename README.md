# Piglet feed from two silos

Formulates two least-cost feeds, and the blend of them to give in each growth stage. It prints a mixing sheet for each silo, the cost per piglet, each stage's nutrient levels, and how far each unused ingredient's price must fall before it's worth buying.

    stet build -o tmp/piglet-feed
    tmp/piglet-feed example/ingredients.csv example/stages.csv --batch 2000 --step 0.5

`--batch` is the weight of a batch and `--step` the weighing step, both in kg. Blends are whole percents, or multiples of `--blend-step`. The example's figures are illustrations, not feeding advice. [test/small_plan.txt](test/small_plan.txt) shows a whole report.

The exit code is 0 for a plan, 1 if none was found (it says what stood in the way), 2 for a mistake in the input, and 3 if the output was lost.

## The two sheets
Both are CSV in UTF-8, with commas and decimal points, or with semicolons and decimal commas as a Danish spreadsheet saves them.

The ingredients have a price in kr/kg, and then any nutrients, each in a unit per kg of your choice:

    ingredient,price,protein
    barley,1,100
    soy,4,400
    fish,11,500
    peas,4,200

The stages have a column each. A blank cell sets no limit.

    stage,early,late
    feed,2,10
    min protein,200,160
    max% fish,30,
    bar soy,yes,

| Row | Its cells |
|-|-|
| `feed` | the kg that one piglet eats in the stage (required) |
| `min NUTRIENT`, `max NUTRIENT` | a limit on the blended feed, in the ingredients' unit |
| `min% INGREDIENT`, `max% INGREDIENT` | a limit on its percentage of the blended feed |
| `bar INGREDIENT` | `yes` keeps it out of every silo that the stage draws on |

Limits apply to the blends. One silo's feed alone may suit no stage.

## How it works
From many starts, it alternates a linear program for the recipes with one for the blends. Branch and bound then turns the best results into whole weighing steps. That search only proposes: [src/plan.stet](src/plan.stet) accepts or refuses each plan in exact arithmetic. An unused ingredient is priced by planning again with its price lowered.

The search can miss a cheaper plan, or the only one, most of all with coarse steps or very narrow limits. For the same reason, an ingredient may pay at a higher price than the one quoted. On four cores the example takes a few seconds, and 40 ingredients with narrow limits on 20 nutrients in 10 stages take about a minute.

## What you can rely on
**Proved,** for every plan that's accepted:
- Each weight is a whole number of steps, and a recipe's weights add up to exactly one batch.
- Every stage's blend meets all of its limits after rounding, with no tolerance.
- A barred ingredient is absent from every silo that the stage draws on.
- The exact cost per piglet is the sum of what it eats from each silo, at the listed prices.

It's also proved that no proposal is refused if it keeps those rules with blends that the feeder can be set to. The first three are checked on every run, and the proof is that the check is right and can't be skipped.

**Checked on every run:** at each "worth buying" price, an accepted plan uses the ingredient and costs less than the printed one.

**Only tested:** reading the sheets, laying out and rounding the report, explaining a failure, and that the search finds a plan, and a cheap one. On tiny farms, plans and quoted prices are compared with trying every possibility. test/audit.py rechecks the printed plan in exact fractions, and slow/large.sh does so for a large farm.
