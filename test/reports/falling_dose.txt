Silo A: mixing sheet for 100 kg at 2.9850 kr/kg
  Ingredient  kg  Scale reads
  barley      91           91
  premix       9          100

Silo B: mixing sheet for 100 kg at 1.8300 kr/kg
  Ingredient  kg  Scale reads
  barley      98           98
  premix       2          100

Blends
  Stage   Silo A  Silo B  kg/piglet   kr/kg  kr/piglet
  early     100%      0%          2  2.9850       5.97
  middle     59%     41%          5  2.5115      12.56
  late        0%    100%         10  1.8300      18.30

Cost per piglet: 36.83 kr

Levels in the blended feed
            early  middle   late
  protein   91.00   93.87  98.00
  % premix   9.00    6.13   2.00

Every ingredient is used.

Warning: the dose of premix in middle falls between two weighing steps, which can cost a lot. Lower min% to 6.00 or raise max% to 7.00.
