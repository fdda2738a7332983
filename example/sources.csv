set,router
lectures,1
