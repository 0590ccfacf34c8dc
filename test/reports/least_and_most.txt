Silo A: mixing sheet for 200 kg at 2.2300 kr/kg
  Ingredient  kg  Scale reads
  barley      90           90
  soy         50          140
  peas        60          200

Silo B: mixing sheet for 200 kg at 1.7400 kr/kg
  Ingredient   kg  Scale reads
  barley      170          170
  soy          30          200

Blends
  Stage   Silo A  Silo B  kg/piglet   kr/kg  kr/piglet
  early      89%     11%          2  2.1761       4.35
  middle     46%     54%          6  1.9654      11.79
  late       11%     89%         10  1.7939      17.94

Cost per piglet: 34.08 kr

Levels in the blended feed
            early  middle    late
  protein  215.69  185.16  160.31

Ingredients left out, in kr/kg
  Ingredient  Price  Must fall by  Worth buying at
  fish        11.00          4.74             6.26
