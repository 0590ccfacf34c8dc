ingredient,price,protein
barley,1,100
soy,4,400
fish,11,500
peas,4,200
