Silo A: mixing sheet for 25.0 kg at 1.5000 kr/kg
  Ingredient    kg  Scale reads
  barley      25.0         25.0

Silo B: mixing sheet for 25.0 kg at 9.1800 kr/kg
  Ingredient    kg  Scale reads
  barley       5.0          5.0
  premix       8.5      by hand
  zinc mix    11.5      by hand

Blends
  Stage  Silo A  Silo B  kg/piglet   kr/kg  kr/piglet
  early     82%     18%          2  2.8824       5.76
  late      94%      6%         10  1.9608      19.61

Cost per piglet: 25.37 kr

Levels in the blended feed
            early   late
  zinc      82.80  27.60
  % premix   6.12   2.04

Every ingredient is used.

Warning: premix + zinc mix must be a multiple of 5 kg, since the other ingredients must make up the batch. Give a cheap ingredient the same step kg.
