# Notes

## Open questions
- Does "least-cost" ask for the true optimum? Alternating linear programs can't promise it. The program tries many starts and prints the best plan that it finds.
- May the blends change when an unused ingredient is priced? We take it that they may, since the farmer would plan again at the new price.
- How finely can the feeder blend? We assume whole percents, unless the farmer gives a coarser step.

## Rules that must always hold
1. Every weight on a mixing sheet is a whole number of weighing steps, and the weights add up to exactly one batch.
2. Every stage's feed meets all of its limits, with the weights and blends as they're printed.
3. An ingredient that's barred from a stage is in no silo that the stage draws on.
4. The cost per piglet is what the printed recipes and blends really cost.
5. If I'm told that an ingredient is worth buying at some price, then at that price there's a cheaper plan that uses it and keeps rules 1 to 3.
