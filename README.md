# Piglet feed from two silos

A piglet nursery has only two silos, though its animals' needs change every week. This program works out a least-cost feed for each silo, and the blend of the two to give in each growth stage. It prints a mixing sheet for each silo, the cost per piglet, each stage's nutrient levels, and how far each unused ingredient's price must fall before it's worth buying.

## An example
You give it two sheets. example/sample_ingredients.csv lists what you can buy:

    ingredient,price,protein
    barley,1,100
    soy,4,400
    fish,11,500
    peas,4,200

example/sample_stages.csv says what a piglet eats and needs in each stage:

    stage,early,late
    feed,2,10
    min protein,200,160
    max% fish,30,
    bar soy,yes,

Build the program, and plan batches of 100 kg that are weighed in steps of 2.5 kg, for a feeder that blends in steps of 10%:

    stet build -o tmp/piglet-feed
    tmp/piglet-feed example/sample_ingredients.csv example/sample_stages.csv --batch 100 --step 2.5 --blend-step 10

It prints this report:

    Silo A: mixing sheet for 100.0 kg at 3.5000 kr/kg
      Ingredient    kg  Scale reads
      barley      75.0         75.0
      fish        25.0        100.0

    Silo B: mixing sheet for 100.0 kg at 1.6000 kr/kg
      Ingredient    kg  Scale reads
      barley      80.0         80.0
      soy         20.0        100.0

    Blends
      Stage  Silo A  Silo B  kg/piglet   kr/kg  kr/piglet
      early    100%      0%          2  3.5000       7.00
      late       0%    100%         10  1.6000      16.00

    Cost per piglet: 23.00 kr

    Levels in the blended feed
                early    late
      protein  200.00  160.00
      % fish    25.00    0.00

    Ingredients left out, in kr/kg
      Ingredient  Price  Must fall by  Worth buying at
      peas         4.00          0.51             3.49

There are also two examples of a realistic size, with 22 ingredients and 7 weeks. The second weighs amino acids on a small scale, and whey in sacks. All these figures are illustrations, and not feeding advice.

    tmp/piglet-feed example/ingredients.csv example/stages.csv --batch 2000 --step 0.5
    tmp/piglet-feed example/weighed_ingredients.csv example/stages.csv --batch 1000 --step 5

The exit code is 0 for a plan, 1 if none was found, 2 for a mistake in the input, and 3 if the output was lost. If there's no plan, the program says what stood in the way.

## The options
`--batch` is the weight of a batch and `--step` is the mixer's weighing step, both in kg. A batch has to be a whole number of those steps. One such as `2.000` is refused, since the point could separate thousands, so write `2000` or `2`.

Blends are whole percents, or multiples of `--blend-step`, which has to divide 100.

If the feeder's augers stall when they run slowly, give `--least-share PERCENT`, a whole number from 1 to 50. In every stage, each silo then gives either nothing or at least that much. With `--least-share 10`, a blend may be 100% and 0%, or 90% and 10%, but never 98% and 2%. The recipes, costs and quoted prices are all worked out for such blends. It's 1 by default, which changes nothing. It needn't be a multiple of `--blend-step`, though the blends still are: a step of 20 and a least share of 30 allow 0, 40, 60 and 100%.

## The two sheets
Both are CSV in UTF-8, with commas and decimal points, or with semicolons and decimal commas as a Danish spreadsheet saves them.

The ingredients have a price in kr/kg, and then any nutrients, each in a unit per kg of your choice. Anywhere after the price, the sheet may also have any of these columns. They apply to each silo's batch, not to the blends, and a blank cell changes nothing.

| Column | Its cells |
|-|-|
| `step kg` | the ingredient is weighed by hand in this step, which may be finer or coarser than `--step` and needn't divide the batch |
| `least kg` | a recipe has none of it, or at least this much |
| `most kg` | no recipe has more |

A heading that only comes close, such as `most (kg)` or `Max_kg`, is refused. That's any other whose letters, in either case, spell `step`, `least`, `most`, `min` or `max`, alone or followed by `kg`.

What's weighed by hand comes last on a mixing sheet, and isn't counted in what the scale reads. An ingredient that no weight suits is left out.

The stages have a column each, and a blank cell sets no limit. Limits apply to the blends, so one silo's feed alone may suit no stage.

| Row | Its cells |
|-|-|
| `feed` | the kg that one piglet eats in the stage (required) |
| `min NUTRIENT`, `max NUTRIENT` | a limit on the blended feed, in the ingredients' unit |
| `min% INGREDIENT`, `max% INGREDIENT` | a limit on its percentage of the blended feed |
| `bar INGREDIENT` | `yes` keeps it out of every silo that the stage draws on |

## The warnings
A report may end with three kinds of warning. If there's no plan, they follow the explanation.

**A dose falls between two steps.** If `min%` and `max%` fix a dose, make it a whole number of weighing steps, or leave a little room between them. Otherwise every stage may have to get the same blend, which can cost a third more. You're warned if no weight that the ingredient's step, least and most allow gives a percentage in the range, but one gives more. The warning says how far to lower `min%` or raise `max%`. It names only the ingredient's first such stage, so mend the later ones too.

**A step is too fine to use.** The other ingredients have to make up the batch, so a `step kg` of 0.5 is no use if all the rest come in 2.5 kg. The warning gives the steps that can be used.

**A shared step forces too large a total.** Two or more ingredients with the same `step kg` can make up for each other, but their total has to suit the rest of the sheet. If selenite and iodate are weighed in grams, and all else in 100 g or more, the two must add up to a multiple of 0.1 kg. You're warned of that if they aren't the whole sheet, the multiple is more than their step, and that much of any one of them in a batch would by itself put some stage over a `max` or `max%`. Bars don't count, nor does just reaching a limit. Giving a cheap ingredient, such as limestone, the same step mends it.

## How it works
A farm is **small** if its sheet has at most 3 ingredients and a batch has at most 60 weighing steps, or at most 4 and 20, or at most 5 and 12. Those steps are counted in the largest weight that divides `--step` and every `step kg`. It may have any stages and blend step. On a small farm every pair of recipes is tried.

Any other farm gets the best plan that a search finds. The search improves the recipes and the blends in turn, from many starts, and then rounds the best results to weights and blends that your equipment allows. Each plan is checked in exact arithmetic before it's accepted. An unused ingredient's **quote,** the price at which it's worth buying, is found by planning again at lower prices. [src/planner.stet](src/planner.stet) lists all that's tried.

## Limits
- **The search can miss a cheaper plan, or the only one,** unless the farm is small. That's likeliest with coarse steps, large leasts, a large least share, very narrow limits, or doses that are fixed in only some stages.
- **With large leasts, a missed plan can be much cheaper.** If some least is a tenth of a batch or more, the plan gets a second search, which makes a miss rarer. Quotes don't get that second search.
- **A quote can be too low,** unless the farm is small. The ingredient may pay at a higher price, even if the report says "not even free".
- **The cheaper plan behind a quote isn't printed.** Unless the farm is small, running again at that price may miss it, and even report a dearer plan.
- **The warnings don't catch everything.** Following one about a dose doesn't ensure that the other ingredients can make up the batch, or that there's a plan. Differing steps aren't grouped, so there's no warning of a shared step for one ingredient in steps of 1 g and another in steps of 2 g.
- **A large farm takes minutes.** On four cores, a small farm usually takes under a second. The first realistic example takes about 7 seconds, or 10 to 20 with steps of 2 kg in 500, and the second about 10. Fixed doses that differ between stages about double that. A farm of 40 ingredients, with narrow limits on 20 nutrients in 10 stages, takes about a minute. Time grows quickly with the stages: the first example takes about two minutes with 49 daily ones.

## What is proved
These things are proved of the plan that's reported:
- It's for the very farm that was read, with its prices, limits, equipment, and each ingredient's step, least and most.
- Each weight is 0, or a whole number of that ingredient's steps from its least to its most, and a recipe's weights add up to exactly one batch.
- Every stage's blend meets all of its limits after rounding, with no tolerance.
- A barred ingredient is absent from every silo that the stage draws on.
- In every stage, each silo gives either nothing or at least the least share, and the blend is a multiple of the blend step.
- The exact cost per piglet is the sum of what it eats from each silo, at the listed prices. Kroner and kr/kg are the exact costs, rounded half up.
- Each level is the exact one, rounded to the nearest. Shown with as many decimals as a limit has, it's never rounded past that limit.
- The ingredients that are quoted are just those that no piglet eats.
- At each quoted price, with all else unchanged, there's a plan that keeps the rules above, feeds the ingredient, and costs less than the reported recipes and blends would.

On a small farm, more is proved:
- No recipes and blends that keep those rules cost less than the reported ones, and "no plan" is only said if none keep them.
- Each quote is in whole øre, and no plan is cheaper at any whole øre between it and today's price. With "not even free", that holds from 0 up.

These are proved of the warnings, the explanations and the sheets:
- The warnings about doses are for just the ingredients with a dose that falls between two steps, once each, in the sheet's order and with the first such stage.
- With either figure that such a warning suggests, some weight that the ingredient may have gives a dose in that stage's range. With a hundredth less of a change, none would.
- If you're told that "no mix of the ingredients can meet these limits", then no mixture keeps the limits, bars and mosts that are picked out for a stage's line, however finely it's weighed.
- No heading that's recognized as close to a weighing column becomes a nutrient.
- Once the stages' sheet is split into cells, every column becomes a stage, and every limit or bar that a cell under the headings is understood to ask for is put on that stage. Only a blank cell or a `no` asks for nothing.

The weights, blends, limits, bars and quotes are **checked on every run,** in exact arithmetic, and so is "no mix". What's proved is that those checks can't be skipped, and that they pass a plan if and only if it keeps the rules. The search drops any plan that fails them. If a quote, a small farm's plan or a "no mix" failed its check, the program would stop without a report. It isn't proved that this never happens, or that the program always finishes.

## What is only tested
- **Reading the input** is tested by writing drawn farms in both notations and reading them back. That covers splitting a sheet into cells, what each heading, label and number means, and that no stage gets a limit or bar that wasn't asked for. The options, missing headings and misspelled ones are only tested too.
- **The report's layout and wording** are tested by a separate audit, which works out every printed figure again in exact fractions.
- **The two warnings about steps** are tested by the same audit, and so is the printing of all three kinds.
- **Which farms count as small** is tested by planning farms up to the largest of each size in another way, and asking for exactly the same cost and quotes.
- **That the search finds a cheap plan and high quotes** is tested in three ways. On tiny farms, it has to match trying every possibility. On farms that are drawn around a hidden plan, it has to do about as well as that plan. On larger ones, where the best plan isn't known, no run on a similar farm may beat it by much.
- **The rest of an explanation** is only tested: its wording, that it names every impossible stage, that a stage's line has that stage's own limits and none to spare, and which explanation is given if no stage is impossible.

`stet prove --thorough` checks the proofs, and `stet test --thorough --scripts` runs the tests. The scripts in slow/ try more and larger farms. To run one, set PROGRAM to the built program's path.
