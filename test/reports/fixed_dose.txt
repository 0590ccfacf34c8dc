Silo A: mixing sheet for 300 kg at 2.0867 kr/kg
  Ingredient   kg  Scale reads
  barley      190          190
  soy         110          300

Silo B: mixing sheet for 300 kg at 12.5000 kr/kg
  Ingredient   kg  Scale reads
  barley      100          100
  premix      200          300

Blends
  Stage  Silo A  Silo B  kg/piglet   kr/kg  kr/piglet
  early     94%      6%          4  2.7115      10.85
  late      94%      6%         16  2.7115      43.38

Cost per piglet: 54.23 kr

Levels in the blended feed
             early    late
  protein   220.08  220.08
  % premix    4.00    4.00

Every ingredient is used.

Warning: the dose of premix in early falls between two weighing steps, which can cost a lot. Lower min% to 3.33 or raise max% to 6.67.
