# Notes

## Open questions
None.

## Rules that must always hold
1. Every weight on a mixing sheet is a whole number of weighing steps, and the weights add up to exactly one batch.
2. Every stage's feed meets all of its limits, with the weights and blends as they're printed.
3. An ingredient that's barred from a stage is in no silo that the stage draws on.
4. The cost per piglet is what the printed recipes and blends really cost.
5. If I'm told that an ingredient is worth buying at some price, then at that price there's a cheaper plan that uses it and keeps rules 1 to 3.
6. On a small farm, no plan that keeps the rules is cheaper than mine, and I get a plan if there is one.
7. I'm warned of every dose that falls between two steps, and of no other. Making either suggested change in that stage clears that stage's warning.

## Other rules
- Least cost is promised on small farms only, which README.md defines. There, each quote is the highest whole øre at which a cheaper plan exists. On other farms, the best plan that's found is good enough.
- A "worth buying" price is the highest, in whole øre, at which a strictly cheaper plan was found, with the other prices unchanged. Any saving is enough, however tiny, though one under a millionth of the cost may be ignored.
- The blends may change when an unused ingredient is priced, since the farmer would plan again at the new price.
- "Not even free" means that no cheaper plan was found at a price of 0.
- Blends are whole percents, unless a coarser step is given.
- A dose falls between two steps if a stage has both a `min%` and a `max%` for an ingredient, the min is no greater than the max, and no whole number of steps in one batch gives a percentage in that range, ends included. A limit on a nutrient is never a dose.
- Each ingredient with such a dose gets one warning, which names its first such stage, whether or not the plan is dearer for it. The warnings are in the order of the ingredients' sheet. They follow a blank line at the end of the report, or of the explanation if there's no plan, and change neither the plan nor the exit code.
- A warning suggests the nearest percentages below and above the range that whole steps give, with two decimals, the lower rounded down and the upper rounded up. They have decimal points, like the rest of the report, so a sheet with semicolons needs them typed with commas.
- The same sheets and options always give the same report.
- On a small farm, one feed for every stage is preferred to two that cost the same.
- Silo A is the one that the first stage draws at least half from. If no stage draws on silo B, it gets no mixing sheet.
- Each cost is rounded by itself, half up, so the stages' costs may not add up to the total's last digit.
- A blank nutrient content is refused, and not taken as 0. So is a row that's repeated or not understood, and a stages' sheet whose first cell has `min`, `max`, `min%`, `max%` or `bar` as its first word, since that row may be a limit and not the stages' names.
- A sheet with semicolons may have no point in a number, since 1.000 could mean a thousand. A sheet with tabs or any other separator is refused.
- Names and keywords are matched without regard to case.
- `max%` of 0 is a bar.
- Numbers are never rounded as they're read. Weights run from 0.001 to 100,000 kg, with 3 decimals. Prices run from 0 to 1,000,000 kr/kg, with 4. Contents and limits are within a billion of 0, with 6, and may be negative, as an electrolyte balance can be.
- A `--batch` of one to three digits, the first not 0, then a point and exactly three digits is refused, before it's compared with the step. The message suggests both meanings, as in "2500 or 2.5", or "1234 or 1.2340". `--step` may be written that way.
- The batch must be a whole number of weighing steps, and the blend step must divide 100.
