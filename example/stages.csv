stage,week 1,week 2,week 3,week 4,week 5,week 6,week 7
feed,1.4,2.6,4.0,5.6,7.2,8.8,10.4
min energy,1.17,1.15,1.13,1.11,1.10,1.08,1.07
min protein,170,170,170,170,170,170,170
max protein,185,185,188,190,192,195,195
min lysine,12.8,12.5,12.1,11.7,11.3,11.0,10.6
min met+cys,6.9,6.8,6.5,6.3,6.1,5.9,5.7
min threonine,7.9,7.7,7.5,7.2,7.0,6.8,6.6
min tryptophan,2.7,2.6,2.5,2.4,2.3,2.2,2.1
min valine,8.3,8.1,7.9,7.6,7.3,7.1,6.9
min calcium,6.5,6.5,7.0,7.5,7.5,7.5,7.5
max calcium,7.5,7.5,8.5,9.0,9.0,9.0,9.0
min phosphorus,3.8,3.7,3.6,3.4,3.3,3.2,3.1
min sodium,2.4,2.3,2.1,2.0,1.8,1.7,1.7
max sodium,3.5,3.5,3.0,3.0,3.0,3.0,3.0
min lactose,60,45,25,10,,,
min% barley,20,20,20,20,20,20,20
min% premix,0.4,0.4,0.4,0.4,0.4,0.4,0.4
max% premix,0.4,0.4,0.4,0.4,0.4,0.4,0.4
max% vegetable oil,4,4,4,4,4,4,4
max% soybean meal,7,9,14,18,21,24,26
bar rapeseed meal,yes,yes,,,,,
bar fava beans,yes,,,,,,
bar fish meal,,,,,,,yes
