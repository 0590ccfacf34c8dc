Silo A: mixing sheet for 450 kg at 1.8556 kr/kg
  Ingredient   kg  Scale reads
  barley      350          350
  soy         100          450

Silo B: mixing sheet for 450 kg at 5.9056 kr/kg
  Ingredient   kg  Scale reads
  barley       75           75
  soy         200          275
  whey        125          400
  premix       50          450

Blends
  Stage   Silo A  Silo B  kg/piglet   kr/kg  kr/piglet
  early      53%     47%          4  3.7591      15.04
  middle     82%     18%         10  2.5846      25.85
  late       82%     18%         16  2.5846      41.35

Cost per piglet: 82.23 kr

Levels in the blended feed
             early  middle    late
  protein   215.64  193.65  193.65
  % premix    5.22    2.00    2.00
  % whey     13.06    5.00    5.00

Every ingredient is used.

Warning: the dose of whey in early falls between two weighing steps, which can cost a lot. Lower min% to 11.11 or raise max% to 16.67.
Warning: the dose of premix in middle falls between two weighing steps, which can cost a lot. Lower min% to 0.00 or raise max% to 5.56.
