Silo A: mixing sheet for 100 kg at 2.8000 kr/kg
  Ingredient  kg  Scale reads
  barley      40           40
  soy         60          100

Silo B: mixing sheet for 100 kg at 2.5000 kr/kg
  Ingredient  kg  Scale reads
  barley      50           50
  soy         50          100

Blends
  Stage   Silo A  Silo B  kg/piglet   kr/kg  kr/piglet
  early     100%      0%          2  2.8000       5.60
  middle     40%     60%          5  2.6200      13.10
  late        0%    100%          8  2.5000      20.00

Cost per piglet: 38.70 kr

Levels in the blended feed
            early  middle    late
  protein  280.00  262.00  250.00

Every ingredient is used.
