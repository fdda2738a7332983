candidate,router
library,2
dorms,4
core-pair,2
core-pair,3
annex,9
