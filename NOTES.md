# Notes

## Open questions
None.

## Rules that must always hold
1. Every weight on a mixing sheet is a whole number of that ingredient's steps, within its least and most, and the weights add up to exactly one batch.
2. Every stage's feed meets all of its limits, with the weights and blends as they're printed.
3. An ingredient that's barred from a stage is in no silo that the stage draws on.
4. The cost per piglet is what the printed recipes and blends really cost.
5. If I'm told that an ingredient is worth buying at some price, then at that price there's a cheaper plan that uses it and keeps rules 1 to 3 and 8.
6. On a small farm, no plan that keeps the rules is cheaper than mine, and I get a plan if there is one.
7. I'm warned of every dose that falls between two steps, and of no other. Making either suggested change in that stage clears that stage's warning.
8. In every stage, each silo gives either nothing or at least the least share.
9. A heading whose letters spell `step`, `least`, `most`, `min` or `max`, alone or followed by `kg`, is never taken for a nutrient.
10. I'm warned of every group of ingredients with the same `step kg` that README.md describes, and of no other.
11. If I'm told that no mix can meet some limits, then no mix can, however finely it's weighed.

## Other rules
- Least cost is promised on small farms only, which README.md defines. There, each quote is the highest whole øre at which a cheaper plan exists. On other farms, the best plan that's found is good enough.
- A "worth buying" price is the highest, in whole øre, at which a strictly cheaper plan was found, with the other prices unchanged. Any saving is enough, however tiny, though one under a millionth of the cost may be ignored.
- The blends may change when an unused ingredient is priced, since the farmer would plan again at the new price.
- "Not even free" means that no cheaper plan was found at a price of 0.
- Blends are whole percents, unless a coarser step is given. They keep both that step and `--least-share`, so 20 and 30 allow 0, 40, 60 and 100%. If the two allow only 0 and 100%, as 20 and 50 do, each stage is fed from one silo, and the options aren't refused.
- A `--least-share` that's no more than `--blend-step` rules out no blend, and changes nothing that's printed. A larger one counts as rounding: if rounding is in the way of a plan, the explanation ends by suggesting a smaller one too.
- An ingredient's step is its `step kg`, or else `--step`. A recipe has none of it, or a whole number of those steps from its `least kg` to its `most kg`. That goes for each silo's batch, and not for the blends. An ingredient that no weight suits is left out, and is quoted as "not even free".
- To decide whether a farm is small, the batch's steps are counted in the largest weight that divides `--step` and every `step kg`. Ingredients that no weight suits count too.
- On a mixing sheet, ingredients with a `step kg` come last, in the sheet's order, marked `by hand`, and the readings leave them out. All weights get the most decimals that `--step` or any `step kg` needs, even an unused ingredient's.
- If an ingredient's `min%` equals its `max%` in some stages, and those doses differ, the default blend step gets a plan whenever `--blend-step 5` does, and never a dearer one. A bar counts as a dose of 0. At that step, a farm that isn't small is planned twice.
- A dose falls between two steps if a stage has both a `min%` and a `max%` for an ingredient, the min is no greater than the max, and none of its weights gives a percentage in that range, ends included, but one gives more. Its weights are those up to one batch that its step, least and most allow, 0 included. A limit on a nutrient is never a dose.
- Each ingredient with such a dose gets one warning, which names its first such stage, whether or not the plan is dearer for it. The warnings are in the order of the ingredients' sheet. They follow a blank line at the end of the report, or of the explanation if there's no plan, and change neither the plan nor the exit code.
- A warning suggests the nearest percentages below and above the range that those weights give, with two decimals, the lower rounded down and the upper rounded up. They have decimal points, like the rest of the report, so a sheet with semicolons needs them typed with commas.
- A `step kg` is warned of if it isn't a multiple of the largest weight that divides the batch and every other ingredient's step, used or not. The warning gives their least common multiple, even if that's more than a batch. These warnings follow those about doses, in the sheet's order, with or without a plan.
- For the warning about a shared `step kg`, an ingredient puts a stage over a limit "by itself" if that weight of it, in a batch whose other ingredients count as 0, gives a level above the limit. So a `max` below 0 is passed even by an ingredient that has none of the nutrient. The weight may be more than a batch. Leasts, mosts and bars are ignored, so a stage's `max` counts even if the stage bars the ingredient. These warnings come last, in the order of their first ingredients.
- If a `most kg` helps to make a stage impossible even with a perfect scale, the stage's line names it after any bars. A `step kg` or a `least kg` counts as rounding. If rounding is in the way and the sheet has any of the three columns, even a blank one, the explanation suggests easing them too.
- The same sheets and options always give the same report.
- On a small farm, one feed for every stage is preferred to two that cost the same.
- Silo A is the one that the first stage draws at least half from. If no stage draws on silo B, it gets no mixing sheet.
- Each cost is rounded by itself, half up, so the stages' costs may not add up to the total's last digit.
- A blank nutrient content is refused, and not taken as 0. So is a row that's repeated or not understood, and a stages' sheet whose first cell has `min`, `max`, `min%`, `max%` or `bar` as its first word, since that row may be a limit and not the stages' names.
- A heading's letters are those of any alphabet, with their accents, so `min æ` is a nutrient. A heading with a line break or a control character is refused for that, and isn't quoted.
- A sheet with semicolons may have no point in a number, since 1.000 could mean a thousand. A sheet with tabs or any other separator is refused.
- Names and keywords are matched without regard to case.
- `max%` of 0 is a bar.
- Numbers are never rounded as they're read. Weights run from 0.001 to 100,000 kg, with 3 decimals, but a `least kg` or a `most kg` may be 0. A least above its most is refused. Prices run from 0 to 1,000,000 kr/kg, with 4. Contents and limits are within a billion of 0, with 6, and may be negative, as an electrolyte balance can be.
- A `--batch` of one to three digits, the first not 0, then a point and exactly three digits is refused, before it's compared with the step. The message suggests both meanings, as in "2500 or 2.5", or "1234 or 1.2340". `--step` may be written that way.
- The batch must be a whole number of `--step`, though not of a `step kg`, and the blend step must divide 100.
