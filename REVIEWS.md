# Reviews

## 2027-01-09, at 369162d
No bug was found. The gaps below are ones that README.md or NOTES.md allow, but they could hurt a farmer.

### What was tried
- 30,000 drawn farms of 1 to 7 ingredients, with free ingredients, negative contents, bars, steps, leasts, mosts and every option, and 200 variants of the two examples. Each was run again with stricter equipment. test/audit.py passed every report, and nothing panicked or hung.
- Doses that change from week to week, planning again at and above each quote, the largest numbers that are allowed, a small farm of 100 stages, and 1, 2 and 4 cores.
- The edges of `--least-share` and `--batch`. Names that look like keywords, and sheets that were doubled, swapped, cut short, without headings, in other encodings, piped or linked. A full disk for the output.

### For the owner to decide, worst first
The "second example" is example/weighed_ingredients.csv and example/stages.csv, with `--batch 1000 --step 5`.

1. **A fixed dose that falls from week to week can get no plan, or a dear one.** In the second example, set both `min% premix` and `max% premix` to `0.9,0.8,0.7,0.7,0.65,0.4,0.35`. Each is a whole number of steps, as README.md advises, and there's no warning. The program finds no plan, and suggests a *smaller* `--blend-step`. With `--blend-step 5` it prints a plan of 112.19 kr, which the default allows too. With `1,0.95,0.85,0.5,0.5,0.4,0.35` it prints 109.45 kr, where `--blend-step 5` finds 103.84, which is 5% less. Of 45 such rows, on either example, 2 got no plan and 2 were over 2% too dear. Raising each `max%` by 0.01 gave the first case a plan of 105.29 kr. Without such doses, 7 of the 30,000 drawn farms got no plan though stricter equipment found one.
2. **The cheaper plan behind a quote isn't printed, and planning again may not find it.** The second example costs 98.16 kr, and says that fava beans are worth buying at 1.45. With that price on the sheet, the report uses them and costs 98.21 kr. That happened for 3 of the 20 quotes that were tried, and this was the worst. A quote can also be a tenth too low: oats are quoted at 0.62, and at 0.68 the report costs less than 98 kr.
3. **A misspelled weighing column is taken for a nutrient.** If it's headed `most (kg)` or has two spaces in `most kg`, and every cell is filled, no most is kept. With README.md's sheets, `--batch 100 --step 5` and a most of 10 for soy, silo B gets 20 kg of it. The only sign is an extra row among the levels.
4. **Following a dose's warning may not give a recipe.** Take barley, and premix and zinc with a `step kg` of 0.1, at `--batch 1000 --step 5 --blend-step 100`. Fix zinc at 0.3% and premix at 0.405%, and lower its `min%` to 0.40 as the warning says. The warning goes, but there's still no plan, since 7 kg by hand leaves no whole number of steps for the barley.
5. **Long sheets take minutes, with no sign of progress.** On four cores, the first example took 157 s with 80 ingredients, and 198 s with 49 daily stages. With 50 ingredients it took 38 s, and with 21 stages 18 s.
