# Four sites in a valley. The airport's antenna can't be retuned.
antenna airport-1 airport 1-8 locked 4
antenna hill-1    hill    1-8
antenna hill-2    hill    1-8
antenna town-1    town    1-3,8
antenna town-2    town    1-8
antenna farm-1    farm    3-5

apart hill-1    hill-2 3
apart town-1    town-2 3
apart hill-1    town-1 1
apart hill-2    town-2 2
apart airport-1 town-2 1
apart airport-1 farm-1 2
