Silo A: mixing sheet for 100.0 kg at 3.5000 kr/kg
  Ingredient    kg  Scale reads
  barley      75.0         75.0
  fish        25.0        100.0

Silo B: mixing sheet for 100.0 kg at 1.6000 kr/kg
  Ingredient    kg  Scale reads
  barley      80.0         80.0
  soy         20.0        100.0

Blends
  Stage  Silo A  Silo B  kg/piglet   kr/kg  kr/piglet
  early    100%      0%          2  3.5000       7.00
  late       0%    100%         10  1.6000      16.00

Cost per piglet: 23.00 kr

Levels in the blended feed
            early    late
  protein  200.00  160.00
  % fish    25.00    0.00

Ingredients left out, in kr/kg
  Ingredient  Price  Must fall by  Worth buying at
  peas         4.00          0.51             3.49
