Silo A: mixing sheet for 100 kg at 2.5000 kr/kg
  Ingredient  kg  Scale reads
  barley      50           50
  soy         50          100

Silo B: mixing sheet for 100 kg at 1.3000 kr/kg
  Ingredient  kg  Scale reads
  barley      90           90
  soy         10          100

Blends
  Stage   Silo A  Silo B  kg/piglet   kr/kg  kr/piglet
  early      90%     10%          4  2.3800       9.52
  middle     67%     33%          5  2.1040      10.52
  late       10%     90%          7  1.4200       9.94

Cost per piglet: 29.98 kr

Levels in the blended feed
            early  middle    late
  protein  238.00  210.40  142.00

Every ingredient is used.
