Silo A: mixing sheet for 500 kg at 2.1970 kr/kg
  Ingredient   kg  Scale reads
  barley      320          320
  soy         160          480
  acid salt    20          500

Silo B: mixing sheet for 500 kg at 1.7560 kr/kg
  Ingredient   kg  Scale reads
  barley      420          420
  soy          80          500

Blends
  Stage  Silo A  Silo B  kg/piglet   kr/kg  kr/piglet
  early     85%     15%        2.5  2.1309       5.33
  late       8%     92%       10.0  1.7913      17.91

Cost per piglet: 23.24 kr

Levels in the blended feed
              early    late
  protein    200.20  160.16
  balance  -150.185  71.036

Every ingredient is used.
