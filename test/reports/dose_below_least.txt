Silo A: mixing sheet for 200 kg at 3.4050 kr/kg
  Ingredient   kg  Scale reads
  barley      110          110
  soy          60          170
  fish         30          200

Silo B: mixing sheet for 200 kg at 1.8200 kr/kg
  Ingredient   kg  Scale reads
  barley      160          160
  soy          40          200

Blends
  Stage  Silo A  Silo B  kg/piglet   kr/kg  kr/piglet
  early     85%     15%          2  3.1673       6.33
  late       0%    100%         10  1.8200      18.20

Cost per piglet: 24.53 kr

Levels in the blended feed
            early    late
  protein  276.25  170.00
  % fish    12.75    0.00

Ingredients left out, in kr/kg
  Ingredient  Price  Must fall by  Worth buying at
  whey         2.00             -    not even free

Warning: the dose of fish in early falls between two weighing steps, which can cost a lot. Lower min% to 0.00 or raise max% to 15.00.
