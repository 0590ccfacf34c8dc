Silo A: mixing sheet for 100 kg at 2.5000 kr/kg
  Ingredient  kg  Scale reads
  barley      50           50
  soy         50      by hand

Silo B: mixing sheet for 100 kg at 2.2000 kr/kg
  Ingredient  kg  Scale reads
  barley      60           60
  soy         40      by hand

Blends
  Stage   Silo A  Silo B  kg/piglet   kr/kg  kr/piglet
  early     100%      0%          1  2.5000       2.50
  middle     47%     53%          5  2.3410      11.71
  late       27%     73%          6  2.2810      13.69

Cost per piglet: 27.89 kr

Levels in the blended feed
            early  middle    late
  protein  250.00  234.10  228.10

Every ingredient is used.
