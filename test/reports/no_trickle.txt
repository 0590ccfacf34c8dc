Silo A: mixing sheet for 100 kg at 2.2000 kr/kg
  Ingredient  kg  Scale reads
  barley      60           60
  soy         40          100

Silo B: mixing sheet for 100 kg at 1.3000 kr/kg
  Ingredient  kg  Scale reads
  barley      90           90
  soy         10          100

Blends
  Stage   Silo A  Silo B  kg/piglet   kr/kg  kr/piglet
  early     100%      0%          2  2.2000       4.40
  middle     89%     11%          5  2.1010      10.51
  late       25%     75%          8  1.5250      12.20

Cost per piglet: 27.11 kr

Levels in the blended feed
            early  middle    late
  protein  220.00  210.10  152.50

Every ingredient is used.
