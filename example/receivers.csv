set,router
lectures,4
lectures,5
