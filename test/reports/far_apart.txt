Silo A: mixing sheet for 1000 kg at 1.0000 kr/kg
  Ingredient    kg  Scale reads
  p           1000         1000

Silo B: mixing sheet for 1000 kg at 2.0000 kr/kg
  Ingredient    kg  Scale reads
  q           1000         1000

Blends
  Stage  Silo A  Silo B  kg/piglet   kr/kg  kr/piglet
  early    100%      0%          4  1.0000       4.00
  late       0%    100%          6  2.0000      12.00

Cost per piglet: 16.00 kr

Levels in the blended feed
     early  late
  a   0.10  0.10
  b   1.00  0.02
  c   1.00  0.00

Ingredients left out, in kr/kg
  Ingredient  Price  Must fall by  Worth buying at
  r            1.10          0.11             0.99
  s            1.10          0.11             0.99
  t            1.10          0.11             0.99
