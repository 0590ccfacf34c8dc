# Piglet feed from two silos

Formulates two least-cost feeds, and the blend of them to give in each growth stage. It prints a mixing sheet for each silo, the cost per piglet, each stage's nutrient levels, and how far each unused ingredient's price must fall before it's worth buying.

    stet build -o tmp/piglet-feed
    tmp/piglet-feed example/ingredients.csv example/stages.csv --batch 2000 --step 0.5
    tmp/piglet-feed example/weighed_ingredients.csv example/stages.csv --batch 1000 --step 5

`--batch` is the weight of a batch and `--step` the mixer's weighing step, both in kg. A batch such as `2.000` is refused, since the point could separate thousands: write `2000` or `2`. Blends are whole percents, or multiples of `--blend-step`. The second example weighs amino acids on a small scale, and whey in sacks. The examples' figures are illustrations, not feeding advice. [test/small_plan.txt](test/small_plan.txt) shows a whole report.

If the feeder's augers stall when they run slowly, give `--least-share PERCENT`, a whole number from 1 to 50. In every stage, each silo then gives either nothing or at least that much. With `--least-share 10`, a blend may be 100% and 0%, or 90% and 10%, but never 98% and 2%. The recipes, costs and quotes are all worked out for such blends. It's 1 by default, which changes nothing. It needn't be a multiple of `--blend-step`, though the blends still are: a step of 20 and a least share of 30 allow 0, 40, 60 and 100%.

The exit code is 0 for a plan, 1 if none was found (it says what stood in the way), 2 for a mistake in the input, and 3 if the output was lost.

## The two sheets
Both are CSV in UTF-8, with commas and decimal points, or with semicolons and decimal commas as a Danish spreadsheet saves them.

The ingredients have a price in kr/kg, and then any nutrients, each in a unit per kg of your choice:

    ingredient,price,protein
    barley,1,100
    soy,4,400
    fish,11,500
    peas,4,200

Anywhere after the price, the sheet may also have any of these columns. They apply to each silo's batch, not to the blends, and a blank cell changes nothing.

| Column | Its cells |
|-|-|
| `step kg` | the ingredient is weighed by hand in this step, which may be finer or coarser than `--step` and needn't divide the batch |
| `least kg` | a recipe has none of it, or at least this much |
| `most kg` | no recipe has more |

A heading that only comes close, such as `most (kg)` or `Max_kg`, is refused. That's any other whose letters, in either case, spell `step`, `least`, `most`, `min` or `max`, alone or followed by `kg`.

What's weighed by hand comes last on a mixing sheet, and isn't counted in what the scale reads. An ingredient that no weight suits is left out. The other ingredients have to make up the batch, so a step of 0.5 kg is no use if all the rest come in 2.5 kg. The report then ends with a warning that gives the steps that can be used.

Two or more ingredients with the same `step kg` can make up for each other, but their total has to suit the rest of the sheet. If selenite and iodate are weighed in grams, and all else in 100 g or more, the two must add up to a multiple of 0.1 kg. You're warned of that if they aren't the whole sheet, the multiple is more than their step, and that much of any one of them in a batch would by itself put some stage over a `max` or `max%`. Bars don't count, nor does just reaching a limit. Giving a cheap ingredient, such as limestone, the same step mends it. Differing steps aren't grouped, so there's no such warning for one ingredient in steps of 1 g and another in steps of 2 g.

The stages have a column each. A blank cell sets no limit.

    stage,early,late
    feed,2,10
    min protein,200,160
    max% fish,30,
    bar soy,yes,

| Row | Its cells |
|-|-|
| `feed` | the kg that one piglet eats in the stage (required) |
| `min NUTRIENT`, `max NUTRIENT` | a limit on the blended feed, in the ingredients' unit |
| `min% INGREDIENT`, `max% INGREDIENT` | a limit on its percentage of the blended feed |
| `bar INGREDIENT` | `yes` keeps it out of every silo that the stage draws on |

Limits apply to the blends. One silo's feed alone may suit no stage.

If `min%` and `max%` fix a dose, make it a whole number of weighing steps, or leave a little room between them. Otherwise every stage may have to get the same blend, which can cost a third more. If no weight that the ingredient's step, least and most allow gives a percentage in the range, but one gives more, the report ends with a warning that says how far to lower `min%` or raise `max%`. It names only the ingredient's first such stage, so mend the later ones too. If there's no plan, the warnings follow the explanation.

## How it works
A farm is **small** if its sheet has at most 3 ingredients and a batch has at most 60 weighing steps, or at most 4 and 20, or at most 5 and 12. Those steps are counted in the largest weight that divides `--step` and every `step kg`. It may have any stages and blend step. On a small farm every pair of recipes is tried, so the plan is the cheapest there is, "no plan" means that none exists, and each quote is the highest that it can be.

Any other farm gets the best plan that a search finds. From many starts, it alternates a linear program for the recipes with one for the blends. If a silo gives less than the least share, it tries both shutting it off and raising it, while the other blends follow. It rounds the potent ingredients, such as amino acids, in the same way, one at a time. Branch and bound then turns the best results into weights that are allowed: it first decides whether to use each ingredient that has a least, and then rounds from the coarsest steps to the finest. If a farm has few ingredients and few possible blends, every blend is tried. Fixed doses that differ from stage to stage leave only a few blends, so those are worked out exactly. Such a farm is also planned with `--blend-step 5`, unless you gave another step, and gets the cheaper plan. If some least is a tenth of a batch or more, a second search first decides which ingredients each silo has, and finds blends for each choice. All of that only proposes: [src/plan.stet](src/plan.stet) accepts or refuses each plan in exact arithmetic. An unused ingredient is priced by planning again with its price lowered.

The search can miss a cheaper plan, or the only one, most of all with coarse steps, large leasts, a large least share, very narrow limits, or doses that are fixed in only some stages. For the same reason, an ingredient may pay at a higher price than the one quoted, even if that's "not even free". On four cores the example takes about 7 seconds, or 10 to 20 with steps of 2 kg in 500, and the second example about 10. Fixed doses that differ between stages about double that. A small farm usually takes under a second. 40 ingredients with narrow limits on 20 nutrients in 10 stages take about a minute.

## What you can rely on
### Proved
Of the plan that's reported:
- It's for the very farm that was read, with its prices, limits, equipment, and each ingredient's step, least and most.
- Each weight is 0, or a whole number of that ingredient's steps from its least to its most, and a recipe's weights add up to exactly one batch.
- Every stage's blend meets all of its limits after rounding, with no tolerance.
- A barred ingredient is absent from every silo that the stage draws on.
- In every stage, each silo gives either nothing or at least the least share, and the blend is a multiple of the blend step.
- The exact cost per piglet is the sum of what it eats from each silo, at the listed prices. Kroner and kr/kg are the exact costs, rounded half up.
- Each level is the exact one, rounded to the nearest. Shown with as many decimals as a limit has, it's never rounded past that limit.

Of the ingredients left out:
- They're just those that no piglet eats.
- At each "worth buying" price, with all else unchanged, there's a plan that keeps the rules above, feeds the ingredient, and costs less than the reported recipes and blends would. That plan isn't printed. Unless the farm is small, running again at that price may miss it, and even report a dearer plan.

On a small farm:
- No recipes and blends that keep those rules cost less than the reported ones, and "no plan" is only said if none keep them.
- Each quote is in whole øre, and no plan is cheaper at any whole øre between it and today's price. With "not even free", that holds from 0 up.

Of the list of warnings about doses:
- It has just the ingredients with a dose that falls between two steps, once each, in the sheet's order and with the first such stage.
- With either suggested figure, some weight that the ingredient may have gives a dose in that stage's range. With a hundredth less of a change, none would. That doesn't show that the other ingredients can make up the batch, or that there's a plan.

Of "no mix of the ingredients can meet these limits":
- For each stage that's named, no mixture keeps the limits, bars and mosts that are picked out for its line, however finely it's weighed. That's **checked on every run,** in exact arithmetic, and the program would stop if the check failed.

Of the ingredients' sheet: no heading that's recognized as close to a weighing column becomes a nutrient. Recognizing one is only tested, on drawn spellings.

Of the stages' sheet, once it's split into cells: every column becomes a stage, and every limit or bar that a cell under the headings is understood to ask for is put on that stage. Only a blank cell or a `no` asks for nothing.

The weights, blends, limits, bars and quotes are **checked on every run.** What's proved is that those checks can't be skipped, and that they pass a plan if and only if it keeps the rules. The search drops any plan that fails them. If a quote or a small farm's plan failed them, the program would stop without a report. It isn't proved that this never happens, or that the program always finishes.

### Only tested
- **Reading:** splitting a sheet into cells, noticing that its headings are missing, what each label and number means, that a nutrient's limit isn't taken for a dose, that no stage gets a limit or bar that wasn't asked for, the options, each stage's feed, and the ingredients' sheet, with its steps, leasts and mosts. Generated farms are written in both notations and read back.
- **The report:** which figure goes where, its decimals and its text, that the warnings are printed, what's marked `by hand`, and what the scale reads. test/audit.py rechecks every printed figure in exact fractions. test/figures.py runs it with every kind of row and option, and slow/large.sh on a large farm. On tiny farms, test/figures.py also finds a cheaper plan at each quoted price by itself.
- **The warnings about steps.** test/audit.py works them out by itself, and no recipe of a tiny farm gets round one about a single ingredient. test/shared_steps.py draws farms for those about a shared step.
- **Which farms count as small.** test/small.py plans farms up to the largest of each size by itself, with and without steps, leasts, mosts and a least share, and the program has to match it exactly.
- **That the search finds a plan, a cheap one, and the highest quotes, on farms that aren't small.** When it's run on tiny farms of many shapes, with up to four stages and blend steps of 10 or more, it matches trying every possibility. test/hidden.py hides plans in farms with ingredients that look alike, many bars, prices far apart, a fixed dose, a least share, or steps, leasts and mosts. test/weighed.py holds the second example under 99 kr, and test/trickle.py holds what a least share of 10 adds to either example, in batches of 2000 kg, under 0.20 kr. Larger farms have no known optimum, so test/compare.py, test/weighed.py, test/trickle.py and slow/compare.sh set runs with other prices, steps, least shares and row orders side by side. On those farms no run's plan beats another's by more than 0.5%, at that one's prices or just above one of its quotes.
- **Falling doses and large leasts.** test/falling.py hides plans in farms whose fixed doses differ from stage to stage. On the examples it checks that `--blend-step 5` never gets a cheaper plan, and slow/falling.sh does so for more rows. test/leasts.py cuts farms from the second example, with leasts of up to half a batch, and neither reversing their ingredients nor barring an unused one saves more than 0.5%.
- **Explaining a failure:** the wording, that every impossible stage is named, that its line has nothing to spare, and which explanation is given if no stage is impossible.

To run a script in slow/, set PROGRAM to the built program's path.
