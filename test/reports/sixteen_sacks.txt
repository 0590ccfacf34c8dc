Silo A: mixing sheet for 400 kg at 4.0575 kr/kg
  Ingredient    kg  Scale reads
  barley       275          275
  concentrate  125          400

Silo B: mixing sheet for 400 kg at 2.2956 kr/kg
  Ingredient    kg  Scale reads
  barley       300          300
  soy           75          375
  concentrate   25          400

Blends
  Stage     Silo A  Silo B  kg/piglet   kr/kg  kr/piglet
  6-9 kg       74%     26%          4  3.5994      14.40
  9-15 kg      45%     55%         10  3.0885      30.88
  15-30 kg     33%     67%         26  2.8770      74.80

Cost per piglet: 120.09 kr

Levels in the blended feed
           6-9 kg  9-15 kg  15-30 kg
  energy     1.11     1.08      1.07
  protein  163.53   168.52    170.58
  lysine    12.45    11.11     10.55
  calcium   10.42     7.71      6.59
  % soy      4.88    10.31     12.56

Ingredients left out, in kr/kg
  Ingredient  Price  Must fall by  Worth buying at
  fish        13.80          2.09            11.71
