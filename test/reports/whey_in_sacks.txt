Silo A: mixing sheet for 280 kg at 1.8400 kr/kg
  Ingredient   kg  Scale reads
  barley      220          220
  soy          60          280

Silo B: mixing sheet for 280 kg at 4.3943 kr/kg
  Ingredient   kg  Scale reads
  barley       90           90
  soy          90          180
  whey        100      by hand

Blends
  Stage   Silo A  Silo B  kg/piglet   kr/kg  kr/piglet
  early      56%     44%          3  2.9639       8.89
  middle     84%     16%          8  2.2487      17.99
  late      100%      0%         15  1.8400      27.60

Cost per piglet: 54.48 kr

Levels in the blended feed
            early  middle    late
  protein  195.14  181.19  173.21
  lactose  110.00   40.00    0.00

Every ingredient is used.

Warning: whey can only be used in steps of 50 kg, since the other ingredients must make up the batch.
