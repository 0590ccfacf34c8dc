Silo A: mixing sheet for 100 kg at 1.6000 kr/kg
  Ingredient  kg  Scale reads
  barley      80           80
  soy         20          100

Silo B isn't needed.

Blends
  Stage  Silo A  Silo B  kg/piglet   kr/kg  kr/piglet
  early    100%      0%          2  1.6000       3.20
  late     100%      0%         10  1.6000      16.00

Cost per piglet: 19.20 kr

Levels in the blended feed
            early    late
  protein  160.00  160.00

Every ingredient is used.
