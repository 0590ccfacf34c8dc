ingredient,price,step kg,least kg,most kg,energy,protein,lysine,met+cys,threonine,tryptophan,valine,calcium,phosphorus,sodium,lactose
wheat,1.62,,50,,1.16,100,2.4,3.4,2.4,1.1,3.6,0.4,1.4,0.1,0
barley,1.51,,50,,1.05,95,2.6,3.0,2.4,0.9,3.7,0.5,1.5,0.1,0
oats,1.55,,50,,0.87,98,3.0,3.5,2.4,1.0,3.9,0.7,1.3,0.1,0
maize,1.95,,50,,1.22,80,1.8,2.9,2.3,0.4,3.2,0.1,1.0,0.1,0
soybean meal,3.05,,50,,0.94,460,25.0,11.3,15.5,5.4,19.0,3.4,3.3,0.2,0
soy concentrate,6.90,,50,,1.02,560,31.0,13.8,19.2,6.6,24.0,2.8,4.2,0.3,0
rapeseed meal,2.55,,50,,0.73,345,14.5,12.4,11.4,3.3,13.6,7.5,4.6,0.4,0
fava beans,2.35,,50,,0.89,250,13.0,3.6,6.8,1.4,8.6,1.2,2.7,0.1,0
fish meal,13.80,25,,,1.15,700,49.0,23.0,26.5,6.7,32.0,32.0,16.0,10.0,0
potato protein,12.40,25,,,1.07,770,54.0,24.5,39.0,8.2,44.0,0.4,1.4,0.1,0
blood plasma,38.00,25,,,1.12,780,61.0,28.0,39.0,11.5,45.0,1.2,8.0,25.0,0
whey powder,8.20,25,,,1.22,125,8.5,3.9,6.6,1.7,5.9,6.0,5.5,7.0,700
vegetable oil,9.50,,,40,3.80,0,0,0,0,0,0,0,0,0,0
L-lysine,12.50,0.1,,,1.15,950,780,0,0,0,0,0,0,0,0
DL-methionine,22.00,0.1,,,1.45,580,0,990,0,0,0,0,0,0,0
L-threonine,13.50,0.1,,,1.05,720,0,0,980,0,0,0,0,0,0
L-tryptophan,68.00,0.1,,,1.70,840,0,0,0,980,0,0,0,0,0
L-valine,31.00,0.1,,,1.50,720,0,0,0,0,965,0,0,0,0
limestone,0.65,0.1,,,0,0,0,0,0,0,0,380,0,0,0
monocalcium phosphate,6.40,0.1,,,0,0,0,0,0,0,0,165,152,0,0
salt,1.10,0.1,,,0,0,0,0,0,0,0,0,0,385,0
premix,18.00,0.1,,,0,0,0,0,0,0,0,200,0,0,0
