[(3, 4), (6, 8), (10, 10)]
