Silo A: mixing sheet for 30.0 kg at 1.7667 kr/kg
  Ingredient    kg  Scale reads
  barley      25.0         25.0
  soy          5.0      by hand

Silo B: mixing sheet for 30.0 kg at 2.3383 kr/kg
  Ingredient    kg  Scale reads
  barley      20.0         20.0
  L-lysine     1.0      by hand
  soy          9.0      by hand

Blends
  Stage   Silo A  Silo B  kg/piglet   kr/kg  kr/piglet
  early      55%     45%          3  2.0239       6.07
  middle     73%     27%          8  1.9210      15.37
  late       87%     13%         15  1.8410      27.61

Cost per piglet: 49.05 kr

Levels in the blended feed
            early  middle    late
  protein  190.56  176.67  165.87
  lysine    19.34   14.14   10.09

Every ingredient is used.
