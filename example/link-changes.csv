from,to,cost
2,3,50
9,1,2
4,5,
