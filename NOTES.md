# Notes

## Open questions
- Does "least-cost" ask for the true optimum? Alternating linear programs can't promise it. The program tries many starts and prints the best plan that it finds. We take it as a fault if a run on a similar farm shows a plan that would be more than 0.5% cheaper.
- Do batches of 50 weighing steps or fewer matter? There the search is known to fall short of that: of 600 small random farms with 10 to 100 steps, 19 got a plan that the best one beats by over 0.5% (at worst by 28%), and one got none. We take it that real scales are finer. Trying every pair of recipes would mend only farms with a handful of ingredients.
- Should the report warn when a fixed dose isn't a whole number of steps? Every stage then has to get the same blend. The example's 0.4% of premix makes it cost about 135 kr with `--batch 600 --step 1`, and 98 kr with `--step 0.1`. We print the plan without a remark.
- Should "worth buying" ask for a saving of some size? We take any saving, even from one weighing step of the ingredient, so a quote can move a lot with the equipment. With a least saving, quotes would be lower and steadier.
- Should `--batch 2.000` be refused, as it is in a Danish sheet? Options have decimal points, so we read it as 2 kg, and the mixing sheet says so.
- May the blends change when an unused ingredient is priced? We take it that they may, since the farmer would plan again at the new price.
- How finely can the feeder blend? We assume whole percents, unless the farmer gives a coarser step.

## Rules that must always hold
1. Every weight on a mixing sheet is a whole number of weighing steps, and the weights add up to exactly one batch.
2. Every stage's feed meets all of its limits, with the weights and blends as they're printed.
3. An ingredient that's barred from a stage is in no silo that the stage draws on.
4. The cost per piglet is what the printed recipes and blends really cost.
5. If I'm told that an ingredient is worth buying at some price, then at that price there's a cheaper plan that uses it and keeps rules 1 to 3.

## Other rules
- A "worth buying" price is the highest, in whole øre, at which a strictly cheaper plan was found, with the other prices unchanged. At that price the saving may be tiny. Savings under a millionth of the cost aren't searched for.
- "Not even free" means that no cheaper plan was found at a price of 0.
- The same sheets and options always give the same report.
- Silo A is the one that the first stage draws at least half from. If no stage draws on silo B, it gets no mixing sheet.
- Each cost is rounded by itself, half up, so the stages' costs may not add up to the total's last digit.
- A blank nutrient content is refused, and not taken as 0. So is a row that's repeated or not understood, and a stages' sheet whose first cell has `min`, `max`, `min%`, `max%` or `bar` as its first word, since that row may be a limit and not the stages' names.
- A sheet with semicolons may have no point in a number, since 1.000 could mean a thousand. A sheet with tabs or any other separator is refused.
- Names and keywords are matched without regard to case.
- `max%` of 0 is a bar.
- Numbers are never rounded as they're read. Weights run from 0.001 to 100,000 kg, with 3 decimals. Prices run from 0 to 1,000,000 kr/kg, with 4. Contents and limits are within a billion of 0, with 6, and may be negative, as an electrolyte balance can be.
- The batch must be a whole number of weighing steps, and the blend step must divide 100.
