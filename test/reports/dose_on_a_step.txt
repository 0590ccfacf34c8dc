Silo A: mixing sheet for 0.60 kg at 3.0983 kr/kg
  Ingredient    kg  Scale reads
  barley      0.28         0.28
  soy         0.29         0.57
  premix      0.03         0.60

Silo B: mixing sheet for 0.60 kg at 2.0500 kr/kg
  Ingredient    kg  Scale reads
  barley      0.58         0.58
  premix      0.02         0.60

Blends
  Stage  Silo A  Silo B  kg/piglet   kr/kg  kr/piglet
  early     72%     28%          4  2.8048      11.22
  late      40%     60%         16  2.4693      39.51

Cost per piglet: 50.73 kr

Levels in the blended feed
             early    late
  protein   220.75  165.60
  % premix    4.53    4.00

Every ingredient is used.
