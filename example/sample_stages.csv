stage,early,late
feed,2,10
min protein,200,160
max% fish,30,
bar soy,yes,
