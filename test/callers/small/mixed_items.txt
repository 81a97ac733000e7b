Ann lacks [2, 3, 5]
Ann's 4 is a breach, at [2]
Bo lacks [1, 3, 5]
Bo's 2 is a repeat, at [3, 4]
unknown: [1]
