# Reviews

## 2027-01-09, at 369162d
No bug was found. The gaps below are ones that README.md or NOTES.md allow, but they could hurt a farmer.

### What was tried
- 30,000 drawn farms of 1 to 7 ingredients, with free ingredients, negative contents, bars, steps, leasts, mosts and every option, and 200 variants of the two examples. Each was run again with stricter equipment. test/audit.py passed every report, and nothing panicked or hung.
- Doses that change from week to week, planning again at and above each quote, the largest numbers that are allowed, a small farm of 100 stages, and 1, 2 and 4 cores.
- The edges of `--least-share` and `--batch`. Names that look like keywords, and sheets that were doubled, swapped, cut short, without headings, in other encodings, piped or linked. A full disk for the output.

### For the owner to decide, worst first
The "second example" is example/weighed_ingredients.csv and example/stages.csv, with `--batch 1000 --step 5`.

1. **A fixed dose that falls from week to week can get no plan, or a dear one.** In the second example, set both `min% premix` and `max% premix` to `0.9,0.8,0.7,0.7,0.65,0.4,0.35`. Each is a whole number of steps, as README.md advises, and there's no warning. The program finds no plan, and suggests a *smaller* `--blend-step`. With `--blend-step 5` it prints a plan of 112.19 kr, which the default allows too. With `1,0.95,0.85,0.5,0.5,0.4,0.35` it prints 109.45 kr, where `--blend-step 5` finds 103.84, which is 5% less. Of 45 such rows, on either example, 2 got no plan and 2 were over 2% too dear. Raising each `max%` by 0.01 gave the first case a plan of 105.29 kr. Without such doses, 7 of the 30,000 drawn farms got no plan though stricter equipment found one.
2. **The cheaper plan behind a quote isn't printed, and planning again may not find it.** The second example costs 98.16 kr, and says that fava beans are worth buying at 1.45. With that price on the sheet, the report uses them and costs 98.21 kr. That happened for 3 of the 20 quotes that were tried, and this was the worst. A quote can also be a tenth too low: oats are quoted at 0.62, and at 0.68 the report costs less than 98 kr.
3. **A misspelled weighing column is taken for a nutrient.** If it's headed `most (kg)` or has two spaces in `most kg`, and every cell is filled, no most is kept. With README.md's sheets, `--batch 100 --step 5` and a most of 10 for soy, silo B gets 20 kg of it. The only sign is an extra row among the levels.
4. **Following a dose's warning may not give a recipe.** Take barley, and premix and zinc with a `step kg` of 0.1, at `--batch 1000 --step 5 --blend-step 100`. Fix zinc at 0.3% and premix at 0.405%, and lower its `min%` to 0.40 as the warning says. The warning goes, but there's still no plan, since 7 kg by hand leaves no whole number of steps for the barley.
5. **Long sheets take minutes, with no sign of progress.** On four cores, the first example took 157 s with 80 ingredients, and 198 s with 49 daily stages. With 50 ingredients it took 38 s, and with 21 stages 18 s.

## 2027-01-09, a second review, at cbbb47f
One bug was found. It's rare, and only showed where a nutrient's contents were about ten million times apart.

### What was tried
- The explanation of "no plan", against an exact linear program, on 20,000 farms: that just the impossible stages are named, and that each list of limits is impossible and has none to spare. One list was wrong, as in the bug below.
- 24,000 farms built around a known plan, with contents up to a hundred million times apart. 14 got no plan, and one was 10% too dear. 60,000 one-stage farms with the real strengths of trace minerals and vitamins, where one ingredient alone is a plan. One got none.
- 2,200 farms cut from the examples, with 1 to 4 stages and 6 to 13 ingredients, each against its sheets in reverse, an extra bar and a coarser feeder. 1,500 more with trace minerals weighed in grams.
- The examples with twin suppliers, water, free grain, a price of 999999, fixed energy, fixed whey, zinc for two weeks, steps of a gram, batches from 100 to 30,000 kg, and least shares of 34, 49 and 50. The slowest took 37 s, and nothing panicked.
- Sheets with lone CRs, `sep=;`, empty columns, no-break spaces, open quotes, `30%`, `"1,200"` and terminal escapes, which were all refused. Repeated options (the last wins), and a closed output.

### Bugs
1. **A stage that one ingredient can feed alone is said to be impossible.** Run these sheets with `--batch 1000 --step 1`:

       ingredient,price,a,b,c
       p,1,0.1,1,1
       q,2,0.1,0.02,0
       r,1,5000,0,0
       s,1,0.7,0.5,40000
       t,1,1.2,0.019,9000000

       stage,early,late
       feed,4,6
       max a,,0.1
       max b,,0.03
       min c,0.02,
       max c,,0

   The right answer is a plan of 16.00 kr, such as p alone for `early` and q alone for `late`, and `--step 5` does print one. The program exits with 1, and says `no mix of the ingredients can meet these limits: late: max a 0.1, max b 0.03, max c 0`. q meets all three. README.md lets the search miss a plan, but this message says that none can exist, and sends the farmer to loosen limits that are fine. The figures are within the ranges in NOTES.md, and selenite and barley are as far apart in selenium. But the farm was drawn at random and then shrunk, and no farm with real strengths got a false message.

### For the owner to decide, worst first
1. **Two ingredients weighed in grams can leave no plan, and no warning.** To the second example, add selenite (400 kr, 45000 of selenium) and iodate (300 kr, 62000 of iodine), each with a `step kg` of 0.001. In every stage, ask for 0.3 to 0.5 of selenium and 0.3 to 1 of iodine. The two must add up to a multiple of 100 g, since the other ingredients must make up the batch. The warning about steps looks at one ingredient at a time, so there's none. The program finds no plan, though there's one of 125.46 kr with 45 g and 55 g in one silo. Giving limestone a `step kg` of 0.001 too gets a plan of 98.30 kr, but the message doesn't say which step to ease.
2. **With large leasts, the order of the sheets can change the cost by a quarter.** Of the 2,200 farms cut from the examples, 9 were beaten by over 1% by the same farm in reverse or with an extra restriction. The three worst had leasts of 50 kg in a batch of 100. One cost 33.46 kr, and 26.55 with its ingredients and stages reversed. One got no plan until an ingredient was barred. The third costs 42.72 kr, and 38.34 once fava beans, which it doesn't use, are barred. To see that one, use `--batch 100 --step 1` and these rows of example/weighed_ingredients.csv, at these prices: wheat 1.30, barley 1.73, soybean meal 3.54, fava beans 1.94, fish meal 10.32, vegetable oil 11.37, limestone 0.79 and premix 21.79. Keep weeks 2, 3 and 5 of example/stages.csv, with only `feed` and the limits on energy, protein, calcium and percentages, and set `max% premix` to 1. README.md warns of large leasts, but these runs gave up within a fifth of a second.
