Silo A: mixing sheet for 20 kg at 1.7260 kr/kg
  Ingredient  kg  Scale reads
  i0           5            5
  i1          13           18
  i2           2           20

Silo B: mixing sheet for 20 kg at 4.0200 kr/kg
  Ingredient  kg  Scale reads
  i0          10           10
  i2          10           20

Blends
  Stage  Silo A  Silo B  kg/piglet   kr/kg  kr/piglet
  s0        64%     36%          2  2.5518       5.10
  s1        59%     41%          2  2.6665       5.33
  s2        86%     14%          2  2.0472       4.09

Cost per piglet: 14.53 kr

Levels in the blended feed
         s0     s1     s2
  n0  62.38  63.41  57.87
  n1  56.44  57.89  50.06
  n2  44.86  42.92  53.41

Every ingredient is used.
