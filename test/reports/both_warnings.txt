Silo A: mixing sheet for 30.0 kg at 1.5000 kr/kg
  Ingredient    kg  Scale reads
  barley      30.0         30.0

Silo B: mixing sheet for 30.0 kg at 4.0750 kr/kg
  Ingredient    kg  Scale reads
  barley       5.0          5.0
  soy         22.5         27.5
  premix       2.5      by hand

Blends
  Stage  Silo A  Silo B  kg/piglet   kr/kg  kr/piglet
  early     52%     48%          2  2.7360       5.47
  late      76%     24%         10  2.1180      21.18

Cost per piglet: 26.65 kr

Levels in the blended feed
             early    late
  protein   222.00  161.00
  % premix    4.00    2.00

Every ingredient is used.

Warning: the dose of premix in early falls between two weighing steps, which can cost a lot. Lower min% to 3.33 or raise max% to 5.00.
Warning: premix can only be used in steps of 2.5 kg, since the other ingredients must make up the batch.
