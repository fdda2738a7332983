from,to,cost
1,2,10
1,3,10
2,3,5
2,4,10
3,5,10
4,5,40
9,,
