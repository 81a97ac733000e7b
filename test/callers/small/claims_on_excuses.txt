1 excuse, 2 missing
