Silo A: mixing sheet for 100 kg at 2.3000 kr/kg
  Ingredient  kg  Scale reads
  barley      50           50
  soy         50          100

Silo B: mixing sheet for 100 kg at 1.5000 kr/kg
  Ingredient   kg  Scale reads
  barley      100          100

Blends
  Stage   Silo A  Silo B  kg/piglet   kr/kg  kr/piglet
  early      75%     25%          2  2.1000       4.20
  middle     52%     48%          5  1.9160       9.58
  late       36%     64%         10  1.7880      17.88

Cost per piglet: 31.66 kr

Levels in the blended feed
            early  middle    late
  protein  231.25  191.00  163.00

Ingredients left out, in kr/kg
  Ingredient  Price  Must fall by  Worth buying at
  peas         2.40          0.36             2.04
