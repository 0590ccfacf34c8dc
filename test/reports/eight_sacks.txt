Silo A: mixing sheet for 200 kg at 5.4163 kr/kg
  Ingredient   kg  Scale reads
  i1           25           25
  i2          175          200

Silo B: mixing sheet for 200 kg at 6.8263 kr/kg
  Ingredient  kg  Scale reads
  i0          75           75
  i1          75          150
  i2          50          200

Blends
  Stage  Silo A  Silo B  kg/piglet   kr/kg  kr/piglet
  s0        69%     31%          4  5.8534      23.41
  s1        74%     26%          8  5.7829      46.26
  s2        67%     33%          7  5.8816      41.17
  s3        22%     78%          8  6.5161      52.13

Cost per piglet: 162.98 kr

Levels in the blended feed
         s0     s1     s2     s3
  n0  24.95  25.57  24.71  19.20
  n1  60.92  63.51  59.88  36.54
  n2  51.93  51.96  51.92  51.64

Every ingredient is used.
