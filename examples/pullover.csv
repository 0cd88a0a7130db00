size,cuff,upper_arm,length
S,20,30,43
M,22,34,43
L,23,38,44
