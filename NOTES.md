# Notes

## Open questions
None.

## Rules that must always hold
1. Every weight on a mixing sheet is a whole number of that ingredient's steps, within its least and most, and the weights add up to exactly one batch.
2. Every stage's feed meets all of its limits, with the weights and blends as they're printed.
3. An ingredient that's barred from a stage is in no silo that the stage draws on.
4. In every stage, each silo gives either nothing or at least the least share.
5. The cost per piglet is what the printed recipes and blends really cost.
6. If I'm told that an ingredient is worth buying at some price, then at that price there's a cheaper plan that uses it and keeps rules 1 to 4.
7. On a small farm, no plan that keeps the rules is cheaper than mine, and I get a plan if there is one.
8. I'm warned of every dose that falls between two steps and every shared `step kg` that README.md describes, and of no others. Making either suggested change to a dose clears that stage's warning.
9. A heading whose letters spell `step`, `least`, `most`, `min` or `max`, alone or followed by `kg`, is never taken for a nutrient.
10. If I'm told that no mix can meet some limits, then no mix can, however finely it's weighed.

## Other rules
### Plans and quotes
- The same sheets and options always give the same report.
- Ingredients that no weight suits count toward whether a farm is small. On a small farm, one feed for every stage is preferred to two that cost the same.
- If an ingredient's `min%` equals its `max%` in some stages, and those doses differ, the default blend step gets a plan whenever `--blend-step 5` does, and never a dearer one. A bar counts as a dose of 0.
- If `--blend-step` and `--least-share` allow only 0 and 100%, as 20 and 50 do, each stage is fed from one silo, and the options aren't refused.
- A quote is the highest price, in whole øre, at which a strictly cheaper plan was found, with any blends. Any saving is enough, though one under a millionth of the cost may be ignored. "Not even free" means that none was found at a price of 0, as for an ingredient that no weight suits.

### The report
- Silo A is the one that the first stage draws at least half from. If no stage draws on silo B, it gets no mixing sheet.
- Ingredients with a `step kg` keep the sheet's order, and are marked `by hand`. All weights get the most decimals that `--step` or any `step kg` needs, even an unused ingredient's.
- Each cost is rounded by itself, so the stages' costs may not add up to the total's last digit.

### Warnings
- The warnings follow a blank line, and change neither the plan nor the exit code. Those about doses come first, then those about a single step, and then those about a shared one. Each kind is in the order of the ingredients' sheet, and a group goes by its first ingredient.
- A dose needs both a `min%` and a `max%` in one stage, with the min no greater than the max, so a limit on a nutrient is never one. Its range includes its ends, and its weights run from 0 to one batch. It's warned of whether or not the plan is dearer for it.
- A dose's warning suggests the nearest percentages below and above the range that those weights give, with two decimals, the lower rounded down and the upper rounded up. They have decimal points, like the rest of the report, so a sheet with semicolons needs them typed with commas.
- A `step kg` is warned of if it isn't a multiple of the largest weight that divides the batch and every other ingredient's step, used or not. The warning gives their least common multiple, even if that's more than a batch.
- For a shared `step kg`, an ingredient puts a stage over a limit "by itself" if that weight of it, in a batch whose other ingredients count as 0, gives a level above the limit. So a `max` below 0 is passed even by an ingredient that has none of the nutrient. The weight may be more than a batch. Leasts, mosts and bars are ignored, so a stage's `max` counts even if the stage bars the ingredient.

### If there's no plan
- If a `most kg` helps to make a stage impossible even with a perfect scale, the stage's line names it after any bars.
- A `step kg`, a `least kg` and a `--least-share` count as rounding. If rounding is in the way, the explanation suggests easing the three weighing columns if the sheet has any of them, even a blank one. It then suggests a lower `--least-share` if that's more than `--blend-step`, since otherwise it rules out no blend and changes nothing that's printed.

### Input
- Names and keywords are matched without regard to case.
- `max%` of 0 is a bar.
- A blank nutrient content is refused, and not taken as 0. So is a row that's repeated or not understood, and a stages' sheet whose first cell has `min`, `max`, `min%`, `max%` or `bar` as its first word, since that row may be a limit and not the stages' names.
- A heading's letters are those of any alphabet, with their accents, so `min æ` is a nutrient. A heading with a line break or a control character is refused for that, and isn't quoted.
- A sheet with semicolons may have no point in a number, since 1.000 could mean a thousand. A sheet with tabs or any other separator is refused.
- Numbers are never rounded as they're read. Weights run from 0.001 to 100,000 kg, with 3 decimals, but a `least kg` or a `most kg` may be 0. A least above its most is refused. Prices run from 0 to 1,000,000 kr/kg, with 4. Contents and limits are within a billion of 0, with 6, and may be negative, as an electrolyte balance can be.
- A `--batch` of one to three digits, the first not 0, then a point and exactly three digits is refused, before it's compared with the step. The message suggests both meanings, as in "2500 or 2.5", or "1234 or 1.2340". `--step` may be written that way.
