Silo A: mixing sheet for 100 kg at 3.5000 kr/kg
  Ingredient  kg  Scale reads
  barley      75           75
  fish        25          100

Silo B: mixing sheet for 100 kg at 2.1000 kr/kg
  Ingredient  kg  Scale reads
  barley      75           75
  soy         10           85
  fish         5           90
  peas        10          100

Blends
  Stage  Silo A  Silo B  kg/piglet   kr/kg  kr/piglet
  early    100%      0%          2  3.5000       7.00
  late       0%    100%         10  2.1000      21.00

Cost per piglet: 28.00 kr

Levels in the blended feed
                 early    late
  protein g/kg  200.00  160.00
  minerals       52.50   31.50
  % fish         25.00    5.00

Every ingredient is used.
