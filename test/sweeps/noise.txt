1 1 0 -1 -1 0 -1 -1 0 0 1 -1 0 0 -2 1 0 2 0 0 1 0 1 0 0 1 1 0 -1 0 0 1 0 1 0 0 1 -1 0 -1 2 0 1 1 0 -2 1 0 1 -1 0 1 1 -1 -1 0 1 0 0 -1 1 1 0 -1 -1 1 -2 0 -1 0 0 0 2 0 1 0 0 0 -3 0 0 -1 0 -1 -2 0 -1 -1 0 1 0 0 0 -2 1 -1 0 -1 -1 0 2 1 -1 0 -1 0 -1 1 -1 0 -1 -1 1 0 1 1 1 -1 1 -2 0 2 0 0 0 0 0 -1 1 1 0 0 1 1 0 1 0 -1 0 1 1 0 -1 0 2 1 -1 0 -1 -1 0 0 1 1 1 1 -1 -1 1 3 0 -1 0 1 -1 1 -1 1 1 0 2 0 -1 2 -1 2 0 -1 0 0 0 0 1 -2 -1 0 2 -2 0 -1 -1 1 0 1 -1 0 1 1 0 1 -1 2 0 0 0 1 2 0 0 1 -1 -2 1 0 1 -1 -3 0 0 2 1 0 1 0 0 -1 1 -1 0 1 1 -1 2 -1 1 1 0 0 2 1 0 -2 -1 1 0 -1 -1 0 1 0 1 -1 1 -1 0 2 0 0 0 0 2 1 1 0 1 0 0 0 0 2 2 1 -2 2 1 0 0 1 1 1 0 0 1 0 -1 -1 0 0 2 -1 0 0 0 1 1 0 -1 -1 0 1 0 1 1 0 1 0 -1 -1 1 0 0 1 -1 2 1 -1 -1 1 -1 -1 0 0 0 0 0 0 1 1 0 2 -2 0 1 1 0 0 1 0 0 -3 0 -1 1 1 1 0 0 0 0 0 -1 2 1 -2 1 -1 0 -1 -1 0 0 -1 0 0 2 0 -1 0 1 -1 -1 1 0 0 -1 -1 0 0 0 0 1 1 0 -1 -1 1 0 0 -1 0 -1 -1 -1 -1 0 1 -1 0 -1 1 2 -1 0 1 0 0 -2 0 1 1 1 -1 -1 -2 -1 1 0 -1 1 -2 1 0 0 1 0 1 0 0 -1 -1 -1 1 1 1 3 1 1 -1 0 2 1 0 0 -2 -1 -1 -2 1 1 0 0 -1 0 1 2 2 0 0 -1 -1 1 1 0 2 1 0 0 0 -1 -1 0 -1 0 1 0 1 0 2 0 -2 1 0 -2 0 0 -1 -1 1 1 1 1 1 -2 -1 0 -3 1 1 -1 0 -1 0 0 0 -1 0 0 1 0 -1 -1 0 0 0 1 0 -2 -1 1 -1 1 0 1 -1 0 -3 0 1 -1 -1 0 0 -1 1 -2 1 -1 -1 1 -1 -2 0 -1 -1 -1 -1 -1 -1 2 -1 1 -1 1 -1 0 1 -1 -2 -1 0 1 -1 0 0 -2 0 -1 0 0 0 -2 0 0 -1 -1 -1 0 1 1 -1 2 1 -1 0 -2 0 1 1 0 -2 0 1 0 1 1 2 1 -1 0 3 -1 -2 2 0 -1 -1 -2 1 0 -1 0 0 1 0 1 -1 -1 0 -1 0 1 1 -1 1 0 2 0 -1 1 1 0 0 0 0 -2 -1 0 0 -1 -2 1 0 -1 2 1 1 1 1 -1 0 0 1 0 -1 -1 0 0 -1 -2 -1 0 0 1 -2 0 1 -2 -1 -2 1 0 -1 0 0 1 1 1 0 1 1 1 -2 0 0 0 0 0 0 0 0 -1 -1 -1 -2 -1 -1 -2 -2 0 -1 2 1 -1 0 -1 -1 0 0 -1 1 1 2 -1 1 0 -2 0 -2 0 3 1 2 1 -2 0 0 0 -1 -2 2 1 0 0 0 -1 1 0 0 0 0 0 0 1 0 0 -1 1 1 1 -2 0 1 0 1 0 1 1 -2 0 0 -1 -1 2 0 1 -1 -2 0 0 -1 1 1 0 0 -1 1 2 0 -1 -1 0 1 -1 1 -1 0 1 2 0 1 3 1 -2 0 2 -1 1 -2 2 -1 1 1 -3 -1 0 -2 0 -1 1 -1 -1 1 1 0 0 0 0 -1 1 0 -1 1 0 0 -1 0 1 0 -1 -1 0 0 1 -1 1 2 1 0 1 -1 0 2 -2 -1 1 -1 -1 -1 2 -1 0 -2 1 0 0 2 0 -1 -1 0 1 -1 0 0 1 -1 0 1 0 0 1 1 1 -1 1 0 -1 -1 -1 0 1 -2 -1 1 0 1 -1 0 -3 -1 1 1 2 0 -1 0 -2 1 1 -1 2 -1 1 -1 -2 0 -1 1 -1 0 0 0 -1 1 1 0 0 2 -1 0 1 0 -2 0 0 -1 0 -1 0 -1 2 0 0 0 1 0 1 0 -2 0 -1 1 0 0 -3 -2 -1 0 -1 2 0 0 -1 0 0 0 0 1 -2 0 1 -1 0 0 -1 1 0 1 0 0 0 0 -2 1 0 1 -2 1 1 0 -2 0 -1 0 0 -1 0 0 1 0 2 -1 0 1 -2 1 0 -1 0 2 0 0 0 1 -2 -1 -1 0 1 1 0 2 0 1 -1 1 -1 1 1 2 0 -1 1 0 -1 -1 1 -2 0 1 0 0 0 1 1 1 0 -1 0 -1 0 1 1 -1 0 0 0 1 1 0 -1 -3 -1 1 0 0 0 0 0 2 0 0 1 1 1 1 0 0 1 0 -2 1 0 -1 0 -1 -1 0 1 0 0 -1 1 -1 1 -1 -1 -1 -1 0 -1 0 1 -1 0 0 -1 0 0 1 -1 0 0 1 -1 0 1 1 -1 -1 -2 -1 0 -1 1 0 0 -1 0 0 1 0 1 -2 -1 2 1 2 -1 1 1 1 0 1 0 -1 2 0 1 -1 -1 1 1 -1 0 -1 -2 1 -1 1 1 0 2 0 0 0 0 0 -1 0 0 3 1 -1 1 -2 0 2 0 1 0 0 0 -2 -1 2 -1 1 2 0 1 0 -1 1 0 -1 0 -1 0 0 -1 -2 1 1 -1 0 -1 -3 2 0 -1 1 1 1 1 1 1 0 0 -1 -1 0 0 -2 0 1 -1 0 2 -1 1 1 0 0 1 0 0 -1 0 -1 1 2 1 -2 1 0 -1 -1 1 -1 0 0 1 -3 1 -1 0 1 0 -2 1 0 -1 -1 -2 1 1 -1 0 -1 -1 -1 0 2 1 1 -1 1 -1 -1 1 0 2 0 0 1 -1 1 2 0 -1 1 -1 0 -1 0 -1 1 1 2 0 0 -2 -1 0 -1 0 -1 0 1 0 1 -1 0 1 1 1 2 -1 0 -2 1 -1 -1 -1 0 0 0 0 0 0 -1 -1 -1 1 1 1 0 -1 1 -2 -3 -1 1 0 2 -1 1 2 1 0 1 0 2 -1 -1 0 -1 2 1 -1 2 1 0 2 1 -1 -1 0 1 2 2 0 -2 -2 2 1 1 0 0 0 0 0 -1 -1 0 0 1 -1 -2 -2 0 2 0 -1 0 2 1 1 1 0 0 0 2 -2 -1 0 0 0 0 -1 1 1 0 0 1 -1 0 -1 2 2 0 2 1 -2 0 0 1 1 0 1 0 2 0 -3 2 1 -2 -1 -1 1 -1 1 -1 1 -1 -1 1 0 1 -2 -1 0 2 0 -2 -3 2 0 -1 1 1 2 0 0 1 -1 0 -1 -1 -1 -1 -1 0 0 0 0 1 0 2 0 0 0 1 1 -3 1 -1 0 0 -1 -1 0 3 -1 0 0 0 1 2 0 0 0 2 0 1 0 1 0 -1 2 -2 0 0 -1 2 0 0 -1 0 0 0 -1 2 0 0 -1 -1 1 -1 1 0 0 0 0 0 0 1 2 1 -1 2 0 -1 0 0 0 0 0 1 2 0 2 1 1 0 0 1 -1 0 -1 1 0 1 0 -1 1 0 0 0 0 0 -1 -1 1 0 0 -1 1 0 -1 -2 2 -1 -1 0 -1 0 -1 -1 1 -1 -2 0 -1 -1 -2 -1 -1 0 -1 1 1 0 1 0 -1 1 1 -1 -1 -1 -1 1 -1 1 2 0 0 -1 1 0 -1 -1 0 0 0 0 1 0 1 1 1 0 0 3 0 -1 0 -1 -1 0 0 1 -1 0 0 0 1 2 -1 -1 -1 -1 -1 0 2 2 0 -2 2 0 0 1 0 0 -1 1 1 -1 -1 1 -1 0 -1 0 1 0 1 1 -2 0 0 -2 1 0 -1 1 1 1 -1 0 2 -1 0 0 2 1 0 0 1 0 0 0 1 0 0 1 -1 0 0 1 1 0 -1 0 -1 1 1 0 -1 -1 0 1 0 0 1 -2 1 2 0 0 0 1 -1 -1 0 -1 0 0 0 0 2 -1 0 1 0 1 0 0 0 1 -1 1 1 -1 -1 -1 -1 1 0 2 2 -2 0 0 2 1 1 -1 2 -1 0 -1 -1 0 -1 1 1 0 1 1 1 -1 1 1 0 0 1 1 0 1 1 2 0 1 -2 -1 2 -1 0 0 0 1 2 0 0 1 1 0 1 -1 0 -1 0 -1 2 2 1 0 -2 -2 0 1 1 -1 -1 1 2 1 0 0 0 0 -1 2 0 1 0 1 1 -1 1 -1 -2 1 -1 -1 -1 0 0 0 0 2 0 1 0 1 1 0 -1 -1 0 0 0 -1 -1 1 1 -1 0 0 0 1 0 0 -1 1 0 0 -1 1 -3 -1 -2 -1 -1 -1 0 0 1 1 0 0 0 1 -1 2 0 1 -2 0 0 1 1 0 1 0 -1 1 -1 -1 -1 -1 0 1 -1 1 -2 -1 -1 1 1 -2 0 2 0 2 1 0 -1 -1 2 -1 -1 0 1 0 -2 -1 1 1 2 1 0 -1 -1 -1 0 0 0 -1 1 1 1 -2 -2 -1 1 1 1 0 0 0 -1 -1 3 0 1 1 1 0 1 2 -1 -1 -1 0 -1 0 1 1 1 0 0 -1 0 0 1 0 -1 1 0 -1 -2 1 -2 1 2 1 1 1 -1 0 -2 1 1 0 1 0 -2 1 0 -1 -1 0 0 -1 0 0 1 0 1 -1 0 0 1 0 1 0 -1 0 -1 0 1 -1 -1 0 2 2 -1 0 0 -1 -2 1 0 0 1 0 -1 1 0 0 -1 0 0 -1 -1 0 0 -1 -1 0 -1 0 -1 0 1 -2 -1 -1 0 -1 -1 -1 -1 0 -1 0 0 1 -1 0 0 -2 0 -1 1 0 -1 1 -1 -1 0 -2 0 1 -1 1 0 -1 -2 1 1 0 0 -2 0 0 -1 -1 0 -1 -2 1 1 1 1 1 0 -3 0 -1 -1 0 -1 -1 2 0 0 1 1 0 0 0 0 0 1 1 0 -1 0 0 0 0 0 1 -2 0 1 1 -1 0 0 0 1 -1 1 0 -2 0 0 -1 0 0 0 0 0 -1 1 -2 0 0 0 0 -1 -3 -1 0 0 0 -1 1 0 -1 -1 1 0 0 0 0 -1 -1 -1 -1 2 1 0 0 -2 1 -2 1 0 -1 1 -1 0 0 -1 0 -1 0 -1 2 0 1 -1 0 1 0 0 1 0 0 1 -3 -1 0 0 0 -1 0 1 0 -1 0 1 -1 -2 0 0 0 -2 -1 0 0 2 1 1 1 1 1 1 0 0 1 -1 -1 0 0 -1 0 -1 -1 0 3 -1 2 -1 0 0 1 0 -1 -1 0 -1 0 0 -1 -1 1 -1 -1 -1 -1 1 0 2 0 0 -1 1 -1 -1 0 3 2 2 0 -2 1 1 -1 2 2 -2 0 0 0 0 0 0 3 0 -1 1 1 -1 -1 -1 -2 -1 0 -1 0 0 -1 0 0 1 0 -1 2 0 0 0 0 -1 1 -1 0 1 1 0 2 0 2 1 0 0 1 -2 1 1 2 1 0 0 -1 1 -1 -1 2 2 0 0 2 -1 2 0 1 0 2 1 0 1 1 1 -1 1 0 0 -2 2 0 0 -1 0 0 0 -1 0 0 1 -1 1 -1 -1 0 1 0 -1 0 -1 1 -2 -1 -1 1 -1 1 -2 -2 0 0 0 1 0 -1 0 1 0 2 1 1 1 1 0 -2 0 0 -1 -2 0 -1 0 -1 0 -1 0 0 0 0 0 -3 -2 0 0 0 0 -1 1 1 0 0 -1 -1 0 0 1 0 0 1 -1 -1 0 0 -1 -1 0 1 1 0 0 -1 2 0 0 1 1 0 1 -1 0 1 0 1 0 1 -2 -1 1 -1 -1 2 0 0 0 2 0 -1 0 1 -2 0 0 0 1 0 -2 0 0 0 1 0 -1 0 0 1 -2 -1 0 1 0 0 2 0 0 0 1 1 0 1 0 0 1 2 -1 -1 0 0 0 0 0 1 1 -2 1 0 1 0 0 0 -1 0 1 0 0 1 1 -1 -1 0 0 1 -2 1 0 0 1 0 0 1 1 -1 -2 -1 0 0 0 0 -1 1 0 0 1 1 2 -1 1 0 0 1 -1 0 1 1 2 1 0 0 1 -2 1 0 -1 0 1 -1 1 -2 1 0 0 0 -1 1 -1 0 1 -1 1 -1 1 0 1 0 -1 1 1 1 -1 -1 1 0 0 0 0 -2 -1 -1 1 0 -2 0 0 -1 -1 -1 0 0 1 1 0 -2 -1 0 1 0 0 0 1 1 0 -1 0 -1 -1 1 0 -1 0 -1 -1 -2 -1 0 0 0 0 0 0 1 -1 -1 2 0 0 3 -1 2 0 0 -1 0 1 0 0 0 1 0 0 0 0 -1 1 -1 1 0 1 -1 0 -1 -1 0 -1 2 2 1 0 -1 -2 1 -1 0 -1 0 2 0 0 1 -1 -2 -1 0 -1 1 1 -1 0 0 0 -1 0 0 2 0 0 0 0 0 1 1 0 0 -1 0 0 0 1 0 0 -1 0 0 2 -1 1 0 2 1 -1 0 -1 1 0 -1 0 1 2 1 0 0 -2 -1 -2 -1 1 1 0 0 1 2 0 1 1 -1 0 -1 0 0 -1 1 0 0 1 0 1 2 -1 0 -2 1 2 -1 1 1 0 -2 -1 0 0 0 1 0 0 -1 -1 0 2 0 0 1 1 1 0 2 -1 1 2 0 -1 -1 0 -2 1 -1 -1 0 0 -1 1 -1 -1 -2 2 1 -1 1 -1 -1 0 -2 0 0 1 -1 -1 -1 -1 1 2 1 0 -1 -1 -1 1 1 0 -1 1 0 -1 -2 -2 2 0 0 0 1 2 0 1 -1 -1 0 -2 -2 -1 1 0 -2 0 -1 -1 -1 0 1 1 0 -1 -2 2 2 -2 0 0 0 0 0 1 0 1 0 0 0 1 -2 1 0 0 -1 -2 -1 0 0 0 -1 -2 0 0 -1 1 -2 0 0 1 0 0 0 0 0 0 1 2 -1 0 -1 2 2 0 1 0 -1 2 -2 -1 1 1 1 0 -1 -1 1 1 2 0 1 -1 0 1 -1 1 1 -1 1 0 0 0 1 0 1 0 -1 -1 2 2 0 1 1 2 1 0 1 0 0 -1 -2 -1 -2 0 1 0 -1 0 -1 0 1 2 -1 0 0 2 0 0 -1 0 2 1 1 0 -1 0 -1 2 -1 0 1 0 -1 -1 -1 2 -1 0 1 2 1 0 -1 -1 0 0 0 -2 -1 1 1 0 -1 1 -1 0 0 1 1 1 -1 1 0 -1 1 2 -1 0 -1 0 1 1 0 0 -1 -1 -1 1 1 0 1 -1 2 -1 -1 0 1 0 -1 1 1 -1 -2 1 -1 1 2 1 0 1 0 -1 0 0 0 -1 -1 0 0 0 1 -1 1 0 0 1 0 1 2 0 -2 -1 0 0 -1 0 0 -2 2 -1 -1 -1 1 3 -2 -1 1 -1 0 0 0 0 -1 -1 -1 0 2 1 0 1 1 0 -1 0 -1 0 0 -1 -1 0 -1 0 0 0 1 0 0 0 0 0 0 0 0 1 1 2 1 -1 -1 -2 0 0 1 0 0 -1 1 2 0 2 1 -1 1 0 0 -1 0 1 -1 0 1 0 -1 0 1 1 0 -1 -1 0 -1 0 2 0 0 0 1 0 1 -1 -1 -1 0 -1 -1 0 -2 0 -2 -1 2 -2 1 -1 -1 0 2 -1 0 0 0 1 0 0 -1 0 0 0 0 -1 -1 0 -2 1 -1 -1 1 -1 0 -1 0 0 0 0 -2 1 -1 0 0 0 0 0 0 0 2 -1 1 0 0 -1 1 1 -2 -2 2 -1 0 -2 0 0 -1 1 0 1 0 0 0 -1 1 1 1 -1 0 0 0 1 2 -1 0 -2 1 0 0 -1 0 0 -1 1 1 1 0 3 -1 0 -1 0 0 -1 0 -1 0 -1 0 -2 -1 0 0 1 -1 -1 1 -1 0 -2 -3 2 1 2 0 -1 0 -1 0 0 1 -1 0 0 1 0 2 1 0 -1 0 1 -1 1 0 0 -1 0 1 2 0 0 1 1 1 0 -2 0 0 -1 0 -1 0 1 -1 -2 1 0 0 -2 -2 0 -1 0 0 0 0 0 -1 0 1 -2 0 0 0 2 -1 0 0 -2 1 1 0 1 3 -1 1 2 -1 0 -1 0 -1 1 0 1 1 2 0 0 0 -1 0 -1 0 1 1 0 -2 1 2 1 0 1 0 -2 1 1 1 1 0 -1 1 0 0 0 -2 0 1 0 -2 0 1 -1 2 0 0 0 1 0 0 0 -1 2 -2 0 -1 0 0 1 0 0 2 -1 0 0 1 0 1 -1 0 1 0 0 -2 1 0 2 -1 -1 2 2 0 -2 -1 0 0 1 1 1 0 1 2 0 0 1 0 0 0 1 2 1 0 0 -2 0 0 -1 0 -1 0 -3 0 1 0 1 -1 0 0 0 0 0 -1 0 -2 0 -2 0 2 0 0 0 0 1 -1 0 0 0 -1 1 2 -2 0 0 -1 -1 2 0 0 1 -1 1 -1 1 0 1 1 0 1 -1 1 -1 0 2 1 -1 1 0 0 0 1 0 1 0 -1 0 -1 1 1 1 1 0 1 1 -1 -1 0 0 1 1 0 1 0 0 -2 0 0 1 0 0 0 0 -2 -1 0 0 -1 0 1 -1 0 -1 0 0 1 -3 0 -1 -2 0 0 -1 0 -1 1 2 1 -1 1 0 0 0 0 -1 -1 -1 2 1 -1 -1 1 2 2 -1 -1 -1 0 -1 -1 2 -1 1 0 -1 2 -1 0 0 -1 0 0 3 1 0 -1 0 1 3 -2 -1 -2 -2 1 0 -1 0 0 0 1 1 0 1 1 0 0 0 -1 -2 1 1 -2 0 -1 0 0 1 0 1 1 0 1 1 -1 1 0 1 1 -1 1 -1 -1 0 1 1 0 -2 1 1 -3 -1 -1 0 0 1 0 -1 -2 -2 0 1 -1 1 0 1 1 0 -1 1 0 0 0 1 1 -1 1 0 1 0 1 1 1 0 1 0 -1 -1 -1 1 1 -2 0 0 0 -1 -1 1 0 -1 0 -1 0 1 0 3 -1 -1 2 0 0 1 0 -1 2 0 0 0 0 -1 -1 -2 1 0 0 -1 -1 0 0 0 0 -1 1 0 1 1 -1 -1 0 1 0 0 1 1 1 -2 0 2 1 1 2 1 -2 0 0 -1 1 -1 1 0 0 -1 2 0 0 0 -1 0 0 -2 -1 -1 0 0 -1 -1 0 -1 -2 1 0 0 0 0 0 0 1 1 2 -1 0 -1 -1 -1 0 0 -1 0 1 -1 -1 1 0 0 -1 1 1 -1 -1 0 1 1 1 -1 -2 -1 0 0 -1 0 0 0 -1 0 0 0 0 0 0 1 -1 3 1 -1 1 0 -1 1 -2 -1 1 -2 1 0 0 1 0 1 1 -1 0 1 1 2 2 -1 0 0 -1 -1 -1 0 0 2 3 0 0 0 0 0 1 1 -1 -2 0 1 2 0 -1 0 -1 -1 -1 2 1 0 1 -1 -1 1 0 -1 1 -2 -1 1 1 3 0 0 0 0 -1 0 0 1 0 0 0 0 1 0 1 1 0 1 0 0 -1 1 1 0 -2 0 0 1 -2 0 0 -1 1 -2 1 1 -1 -1 -1 0 0 1 0 1 -1 0 -2 1 -1 -1 2 1 -1 1 3 0 -1 -1 2 -1 -1 3 -2 -1 -2 -1 0 0 -1 1 -1 1 -1 0 -2 -2 1 2 -2 0 0 0 1 1 1 -3 -2 2 1 -2 -1 0 -1 0 -2 -1 2 0 0 1 -1 0 0 1 -1 0 1 1 -1 -2 1 0 -1 -1 0 0 1 0 0 -1 0 0 0 0 3 -1 0 0 0 0 1 -1 1 1 -1 2 -1 0 0 0 -1 -1 0 -2 1 1 0 1 0 0 0 -1 0 0 -1 0 -1 0 0 -2 0 -1 0 2 -1 0 -1 0 1 0 0 1 1 2 -2 -2 -1 -1 1 0 -1 0 -1 1 0 0 -2 -1 -1 -1 1 -1 1 -1 2 0 -1 1 1 -1 -1 -1 1 -1 -1 0 -1 0 0 -1 -1 1 -2 0 2 -1 -1 1 0 -1 0 0 1 1 -1 1 0 0 -1 1 0 -1 0 0 1 2 1 0 1 -1 0 1 0 -1 0 1 1 -1 1 0 0 0 0 -1 0 0 1 -2 1 1 -1 0 -1 -1 1 0 2 1 1 0 1 0 0 1 0 0 1 1 0 -1 0 2 0 1 -1 0 0 -1 0 0 1 0 -1 1 2 -1 -1 -1 -1 -1 0 2 1 0 0 1 1 0 -1 -1 2 1 0 1 -1 0 0 -1 -1 0 0 -2 -1 0 0 1 2 -1 1 0 -1 1 1 -2 -2 1 1 1 1 -1 -1 -1 1 1 -2 -2 0 -1 0 -1 -1 -1 0 1 -1 0 0 0 0 0 -1 0 0 0 0 -1 1 1 0 -2 1 0 0 0 2 -1 0 0 1 1 1 0 0 0 1 1 0 2 0 -3 0 0 -1 0 0 -1 0 -1 1 -2 -2 0 -2 1 1 1 -2 0 -1 1 1 -2 -1 -1 2 1 -1 0 -3 1 1 -1 0 0 -1 0 0 1 0 0 1 0 0 0 1 0 1 0 0 -1 -1 3 -2 0 0 -1 -1 1 -1 0 0 -1 0 0 0 1 0 1 -2 0 -1 0 -1 1 -1 2 -1 -1 1 2 0 0 0 -2 -2 3 -1 0 1 1 0 0 1 2 0 -1 -2 0 1 0 0 1 0 0 1 1 0 -1 0 -1 0 0 -1 2 0 1 -1 0 1 -1 0 1 -1 1 0 -1 -1 0 0 0 0 0 0 1 0 0 -1 0 -2 -1 0 0 1 0 -2 0 1 -1 0 -2 -1 0 0 1 0 0 0 0 -1 0 1 1 -1 0 0 1 1 -1 0 0 0 1 0 0 1 -3 -2 -1 -1 0 0 -1 -1 -1 -1 0 1 0 1 1 0 -2 -1 -1 1 0 0 1 0 0 0 0 -1 -2 0 1 -2 0 1 1 1 0 1 1 1 0 0 0 0 -1 1 -1 1 -1 0 0 0 1 0 0 -1 -2 0 -1 1 1 -1 -2 0 1 0 2 0 0 0 0 1 0 -1 0 0 0 0 2 -1 -1 -1 1 -2 0 -2 1 0 -1 1 0 -1 0 0 0 1 -1 2 2 0 -2 1 -1 1 0 -1 -1 -2 -1 1 2 1 -1 0 0 0 -2 0 -1 1 -1 0 0 2 2 -1 -1 0 0 1 -1 0 0 0 1 -2 0 0 0 1 -2 -1 -1 1 1 0 -1 1 -1 -2 1 0 -1 0 1 0 0 -2 0 1 0 -1 0 1 -1 -2 0 1 2 -1 0 -1 0 -1 -1 0 2 0 0 0 -1 2 2 1 0 0 -2 0 1 0 0 -1 0 1 0 0 2 -1 -2 0 0 0 1 -1 0 0 0 -1 1 1 -2 -1 -1 -1 -1 3 0 0 2 0 0 2 -1 -1 1 -1 1 -1 -2 2 1 1 0 0 1 -1 -1 0 0 -1 -1 0 -1 0 0 0 -1 -1 1 1 -2 1 1 0 0 -1 2 -1 1 0 1 0 0 1 -1 1 0 0 1 0 0 -1 1 -1 -1 0 1 1 -1 -1 -1 2 -2 1 1 0 1 0 0 0 -1 1 0 1 0 -1 1 -1 -1 0 1 2 0 -1 1 0 -1 1 2 -1 1 2 2 -1 -1 0 1 0 1 0 0 1 0 -2 0 1 2 0 0 2 0 -1 2 -1 0 2 -1 1 -1 0 0 1 -1 0 0 1 -1 1 0 -2 -1 0 1 0 -1 1 0 1 0 -2 1 -1 0 -1 1 1 0 -1 0 -1 1 -2 -2 1 0 1 0 0 -1 -1 -1 0 1 0 -1 1 0 1 0 1 -1 2 1 -1 -1 -1 -1 -1 0 -1 0 1 -1 1 2 0 0 -1 0 0 0 0 -1 0 -2 2 -2 1 0 1 -1 1 0 0 -2 -2 1 1 0 0 0 -3 0 -2 1 -2 -1 0 1 1 2 -1 1 0 0 -1 0 -1 1 0 0 1 -2 0 -2 0 0 0 -1 1 0 0 -1 2 0 1 0 1 0 -1 1 -1 0 1 1 0 0 1 0 0 0 0 1 2 1 1 -1 0 1 0 1 0 -1 0 0 0 0 2 -1 0 -1 2 1 0 -1 0 -1 0 -1 0 1 -1 1 -1 0 1 -1 1 2 1 2 -1 0 0 -2 0 -1 -1 0 0 1 0 -1 0 -1 0 1 0 0 0 -1 1 1 -1 0 -1 0 0 0 1 -2 -2 1 0 -2 0 0 -1 2 0 1 1 0 1 0 -1 -1 1 2 -1 2 1 0 1 -1 0 0 0 2 0 -2 -2 1 0 -1 1 0 0 0 -1 0 0 1 0 -1 2 1 0 1 0 -1 1 0 0 -1 1 1 0 0 3 0 0 0 1 0 -1 1 -1 1 -1 -1 -1 1 0 -1 -1 0 1 0 1 1 1 -2 -2 -1 -1 -1 -1 -1 -2 1 -1 0 0 0 -2 1 2 1 0 0 2 1 1 1 -1 1 -1 1 0 -1 -1 1 0 -1 1 -1 1 0 1 1 0 1 -1 -2 1 0 -1 1 2 -1 2 1 -1 0 0 0 -1 0 0 1 1 0 0 1 1 1 0 0 1 -1 1 -1 -1 -1 -1 0 0 1 1 -1 0 1 -1 -1 0 1 -1 0 -2 -1 0 -2 -1 0 0 -1 2 0 1 1 2 0 -2 -1 -1 0 1 -2 0 0 0 1 0 1 1 -1 -2 0 -1 0 -1 0 0 0 0 0 0 1 -1 -1 0 -1 -1 -1 -1 1 1 0 -1 0 -1 0 0 -2 -1 2 1 -1 -1 -1 0 0 0 0 0 1 0 -1 -1 1 1 1 0 -1 2 1 -1 2 1 -1 0 0 0 -1 2 -1 -1 -1 0 -1 -1 0 -1 0 -1 -1 0 0 2 1 -3 2 0 0 -1 2 -1 0 -2 -1 -2 -1 -1 0 1 1 1 0 2 0 -1 1 0 2 2 0 1 1 1 1 0 -1 1 0 -1 0 -1 2 -3 1 0 1 0 -1 2 -1 2 -1 -2 0 -1 0 1 -1 1 0 -1 1 1 0 -1 1 1 -1 -1 0 1 -1 0 2 2 -1 1 -1 0 1 1 1 1 1 0 -1 0 1 0 0 -1 -1 0 -1 0 0 2 0 -1 0 0 0 0 0 2 1 1 -1 1 2 -1 -1 -1 -1 0 0 -1 1 0 0 0 0 0 0 -2 1 0 -1 1 1 0 0 -1 -2 1 0 1 -1 1 2 -1 -1 0 2 2 0 1 0 0 -1 0 -2 0 0 -2 0 -1 0 -1 1 -2 -1 0 1 -1 0 1 2 -1 0 0 -1 1 1 0 -1 1 0 1 -2 -1 -1 0 0 0 1 -1 -1 0 1 -2 1 -1 0 1 1 1 0 -1 1 -1 0 -1 1 -1 0 -1 2 1 -1 1 -1 0 0 -1 0 0 -1 2 -1 -1 1 0 2 0 1 1 1 -1 -2 0 0 1 -1 -1 0 -2 0 -1 0 3 -2 2 -1 1 -1 1 -1 -1 1 0 1 -1 0 0 0 0 0 0 -1 1 -1 1 -1 -1 0 1 1 1 1 0 2 1 0 1 0 2 0 0 0 0 0 0 1 -1 0 1 1 1 0 0 1 -1 -1 1 0 -1 -1 0 0 0 0 1 0 1 0 2 -1 1 -1 0 0 0 -2 1 0 -1 0 0 1 2 -1 -1 -1 0 0 -2 0 -1 0 1 -1 0 -2 -1 -1 1 -2 -1 0 -1 1 0 0 0 -1 1 1 0 -2 -1 -1 0 1 2 -1 -1 -2 -1 2 0 0 -1 0 -1 0 1 0 -1 -1 0 0 0 1 0 0 -1 0 0 1 0 -1 2 -1 2 0 -1 0 -1 1 -1 -1 -2 0 0 0 -1 -2 1 0 1 -1 -1 0 0 -2 1 0 -1 -1 -1 1 0 -1 -1 1 -1 0 1 -1 -1 1 2 0 -1 0 1 1 0 1 1 0 0 0 1 -1 -1 0 0 0 -1 -1 -1 0 -1 1 1 1 2 0 0 -2 -1 0 0 -1 -1 1 -1 -1 0 0 0 1 -1 1 1 0 0 0 0 1 2 1 -1 0 -1 -1 1 -1 -2 0 -1 -1 -1 -1 0 -2 0 -1 -1 -1 -2 -1 -1 2 1 2 -1 0 0 0 0 0 0 -1 2 0 1 1 2 0 0 -1 -1 -1 -1 -1 -1 -1 -1 0 3 0 0 0 1 1 -1 -1 1 1 0 -1 0 0 -1 1 1 -1 1 1 0 1 2 -1 -1 0 0 0 0 -1 0 0 0 1 0 1 1 -2 1 0 -1 0 -1 1 1 -1 1 1 3 2 0 -1 -1 0 1 -1 0 1 2 -1 -1 0 -1 -2 1 0 0 -1 0 -1 0 0 -1 0 -1 1 3 -1 -2 -1 2 0 0 1 0 -1 2 2 1 1 0 -2 1 -1 0 0 0 -2 -1 1 1 0 0 -1 2 1 1 -1 0 1 -1 0 -2 0 -1 0 2 0 0 0 0 -1 0 0 -1 1 -1 2 1 -1 0 0 1 0 1 0 2 1 1 1 0 0 -2 0 -2 0 1 1 0 0 -1 0 0 -1 -1 0 -1 0 -2 1 1 1 -1 -2 -1 1 0 0 1 0 1 0 0 1 0 1 1 0 2 3 1 0 1 0 -3 -2 0 1 0 -2 0 -1 1 -1 0 1 1 0 0 0 0 2 2 -1 1 2 0 0 0 0 -1 0 0 0 -1 0 1 0 0 0 -1 -2 1 2 0 0 -1 -1 -1 0 2 1 1 2 -1 0 -1 0 -1 -1 1 1 1 -2 0 -2 -1 2 -1 0 0 0 0 -1 0 0 1 0 1 0 2 0 0 1 0 1 0 -1 -1 1 -1 1 1 -1 1 -3 -1 -1 0 -1 0 0 0 0 0 0 1 -2 1 0 1 -1 -1 -1 -2 0 0 0 0 1 0 -1 0 1 1 -2 2 1 1 -1 -1 0 -1 1 0 0 0 1 1 0 0 2 1 0 0 -2 -2 -2 -2 0 2 -1 0 -1 -1 1 1 0 0 2 0 -1 -1 2 0 0 -1 -1 -1 1 0 1 1 0 0 -1 0 -1 -1 0 -1 1 -1 1 -1 0 1 -1 1 -1 1 0 0 1 -1 -2 -1 1 0 0 -2 -1 2 -2 -2 -2 -1 -1 -1 1 -1 -1 0 -1 0 -1 1 2 1 0 -1 0 -1 0 0 1 0 2 -2 0 -1 0 0 0 -2 1 -1 0 2 -1 -1 2 1 -1 1 0 -1 -1 -2 0 0 0 -3 1 -1 0 0 -1 -1 0 0 1 2 1 0 0 1 2 -1 0 0 0 0 -2 1 -1 0 0 0 0 -1 1 -1 -1 0 1 0 0 0 1 0 -1 1 0 -1 0 -2 1 1 0 -2 0 1 -1 1 0 0 1 0 2 -1 0 0 0 1 1 1 -1 0 1 0 -1 -1 -3 2 -1 -1 -1 0 0 1 0 0 -1 0 0 0 -1 0 -1 1 0 0 2 0 1 0 -2 -1 0 0 -1 0 -1 1 -1 0 -2 1 0 2 -1 1 2 0 0 -1 0 -1 1 0 0 0 0 0 0 0 -1 -1 -1 0 0 1 0 0 2 0 1 0 0 -1 0 0 0 0 -2 -2 -1 1 0 0 -1 1 -1 -1 -2 1 1 2 0 -1 2 -1 1 1 -2 1 1 1 2 0 0 1 -1 -2 -1 0 2 -1 -2 1 1 0 0 0 0 0 -2 -1 0 -1 1 0 1 0 0 0 -2 -1 0 1 -1 0 -2 -1 2 0 0 -1 -1 1 0 1 -1 -2 0 1 1 0 0 0 0 -2 0 1 1 1 0 0 -1 0 1 0 3 1 -1 0 -1 0 0 0 0 -2 -2 0 0 -1 0 2 0 2 0 1 -1 0 0 0 1 0 1 0 -1 1 -1 -4 1 -2 2 0 -1 0 1 -1 -1 1 0 0 0 -1 0 -2 1 0 1 1 1 0 0 -1 1 -2 -1 0 0 0 1 0 0 2 2 1 3 1 0 -1 -1 -1 0 0 1 -1 0 0 2 -1 1 2 0 -1 0 -1 1 1 0 -1 0 1 -2 -2 -1 -1 -1 1 2 -1 -1 0 0 -1 1 0 0 0 -1 0 0 -2 -2 1 1 0 0 0 0 1 1 0 1 2 -1 -1 0 -1 0 -1 0 0 0 0 0 -1 0 0 2 1 1 2 0 1 0 1 0 -1 1 -1 -1 0 1 -1 1 0 1 0 1 -1 -2 1 0 0 1 0 1 -1 1 0 0 0 0 0 0 -1 0 -1 0 0 0 0 0 0 1 1 1 0 -1 0 0 0 -3 -1 -1 -1 -2 2 0 2 -1 1 0 0 1 1 -1 -1 2 -1 -2 1 -1 0 1 1 0 0 0 0 3 -1 0 -1 -1 0 1 -1 -1 2 0 1 1 0 0 0 -1 2 2 1 0 2 -1 1 -1 1 -1 0 0 0 -1 0 -1 0 1 1 0 0 1 2 0 0 0 -2 0 0 0 0 -1 -1 1 -1 -2 0 1 1 1 -1 -1 0 -1 1 -1 -1 0 0 0 -1 1 2 0 2 -1 1 0 0 -1 -1 -2 0 1 0 1 1 1 2 -1 1 1 1 0 1 0 0 0 0 1 0 -1 0 -2 -1 -1 -2 -1 -1 0 0 -1 0 -1 1 0 1 1 -2 0 -1 -1 1 1 -1 2 -1 1 -2 -2 1 1 1 -1 -1 0 1 -1 0 0 -1 -2 0 1 -1 1 -1 1 0 0 0 0 0 2 1 0 0 -1 0 1 0 0 2 -2 0 -1 1 1 -2 0 3 2 1 0 -1 0 0 0 -1 0 0 0 -3 3 2 0 1 0 0 -1 2 -1 1 -1 -1 0 -1 0 -1 0 0 -1 0 2 0 0 2 2 0 0 -3 -2 -2 -2 2 -3 0 0 1 -1 2 0 -2 0 1 -1 2 0 1 -1 0 -1 1 0 1 0 -3 1 0 1 -2 -1 1 -1 -1 -1 -1 0 0 0 0 2 -1 0 1 0 1 -2 1 1 1 1 0 0 -1 0 0 1 -1 -2 -1 1 0 -3 0 0 1 -1 0 0 -1 1 1 1 -1 0 -1 -1 1 0 -1 1 0 0 0 1 0 1 1 -1 1 -1 0 1 -2 -1 0 0 2 0 0 0 -2 -1 0 0 0 0 1 0 0 -2 -1 1 -2 0 -1 1 1 -2 0 1 2 0 0 -2 1 -1 -1 0 0 -2 -1 0 -1 0 0 1 -2 0 -1 0 1 -1 1 0 -3 -1 1 0 0 -1 1 0 1 -1 0 0 1 1 -1 0 -1 -1 0 -1 0 0 0 -1 -1 1 0 0 0 0 1 1 1 -1 1 0 -2 0 -1 -1 0 0 0 1 0 2 0 1 1 -1 0 -1 0 1 0 0 0 0 0 0 -1 0 -1 0 1 -1 2 1 -1 -1 -1 1 0 -2 -1 0 0 1 0 -2 0 0 1 -1 1 1 -1 0 1 0 0 1 1 0 -1 0 1 1 0 0 1 -1 0 -2 0 0 0 0 -1 -1 1 0 2 1 1 -1 1 1 0 -1 1 0 0 1 0 -1 -1 -1 0 1 0 -1 0 1 -1 0 0 0 1 0 -1 -1 -1 0 1 1 -1 -2 1 -1 0 1 0 0 0 0 0 0 -2 0 1 0 -1 0 0 0 -1 0 -1 -3 1 -1 2 0 0 0 1 1 1 0 1 -1 -1 0 1 -2 -1 0 0 -1 0 3 -1 0 1 0 1 1 3 -1 0 0 1 0 0 1 -1 1 1 1 0 2 0 1 0 1 1 1 -1 -1 0 0 3 -1 0 -1 0 0 1 -2 0 0 0 -1 0 -1 0 0 0 1 -1 -2 -2 -1 2 -1 -1 1 0 0 -1 1 0 0 1 0 -1 0 -2 0 0 1 0 1 1 1 -1 0 -1 1 2 0 1 1 -1 0 0 0 1 0 -1 1 0 1 0 1 -1 -1 -1 0 -2 0 0 -2 1 0 -1 0 1 -1 -1 0 0 -1 0 -2 -1 0 -2 -1 -1 1 -1 1 1 -1 -2 -1 -1 0 0 -3 1 2 0 1 0 -2 1 0 0 1 0 1 -1 1 -1 1 -1 0 -1 1 1 2 -3 -1 2 1 0 -1 1 2 1 -1 -1 1 -1 0 1 1 0 0 -1 1 3 -1 1 2 -1 1 0 -1 0 0 1 -2 1 0 1 1 1 1 1 -2 1 0 0 0 1 0 -1 -1 -1 0 1 1 -1 1 0 -2 0 1 0 0 -1 0 0 1 -1 1 -1 0 0 1 1 0 1 0 -2 0 1 0 -1 0 0 -1 -2 0 -1 0 2 0 0 1 0 -2 1 1 -1 1 0 1 0 1 0 -1 1 -2 -1 0 -1 -2 1 0 -3 1 0 0 0 1 0 -1 0 2 0 1 -1 -1 0 -1 0 0 0 1 -1 0 0 1 -1 -1 1 -2 0 -1 -1 0 1 0 0 2 0 1 -1 -1 2 1 0 0 -1 -2 -1 0 2 1 1 1 0 1 -1 1 1 0 1 -2 -1 1 1 -1 1 1 -3 0 0 0 0 1 0 1 0 0 -1 -1 0 -1 1 0 0 2 -1 -1 1 1 0 0 1 -1 0 0 0 0 1 0 1 -1 0 0 0 -2 1 -2 1 0 1 -2 1 -1 -2 -1 0 1 0 0 -1 2 0 1 1 2 1 0 0 1 1 0 1 0 0 0 -1 1 1 0 2 1 -1 -1 0 0 2 1 1 2 0 2 1 0 2 1 0 -1 1 -1 2 -1 1 1 1 1 1 1 0 0 1 2 1 1 1 1 1 -1 1 0 0 -1 0 -1 -1 -1 2 0 -1 1 1 -1 -2 1 2 1 0 0 0 1 -2 2 -1 1 1 2 0 -2 -1 -1 0 2 -1 1 0 1 2 1 1 -1 -1 0 1 0 0 0 1 0 1 1 0 -2 0 1 2 -2 0 0 -1 -1 -1 -2 1 1 -1 -1 1 1 0 1 1 2 1 1 0 0 -1 0 -1 1 0 1 0 0 1 -1 -1 0 1 0 1 -1 1 1 -1 0 1 -1 0 0 0 -2 0 2 0 -1 1 -1 -1 -2 -1 -2 0 -1 2 -1 0 2 -1 -1 1 -1 0 1 -1 0 -1 0 0 0 0 -1 0 0 -1 0 1 -1 1 -1 0 0 0 -2 0 -1 0 1 0 0 -1 -1 2 -1 1 -1 0 -1 0 0 0 -1 1 0 -1 0 0 1 1 1 0 -1 -1 1 0 0 -1 -1 0 1 1 0 0 0 2 1 1 0 0 0 0 1 2 -1 0 -1 0 1 0 0 1 -1 2 1 -1 1 1 0 1 0 1 1 0 0 0 -1 1 0 -1 0 3 -1 0 0 1 -1 0 1 1 -1 1 0 -2 1 2 1 -2 0 1 0 2 -2 -1 -1 -1 1 -1 -1 1 0 -2 1 0 0 0 0 0 -1 0 0 -1 0 0 0 0 0 0 1 -1 -1 1 3 -1 0 0 0 1 0 1 1 0 0 0 0 -2 0 -1 0 0 0 -1 0 -1 -1 0 1 1 0 1 2 0 0 0 -1 0 1 0 0 0 -1 -1 0 0 1 0 0 0 -1 -1 1 1 -2 0 1 0 2 2 -1 0 0 0 1 0 1 0 1 2 -1 0 1 1 1 2 -1 0 0 0 -2 1 1 -2 0 -1 0 1 2 0 0 1 2 1 0 -1 1 0 -1 0 2 1 1 -1 0 1 0 2 -1 1 0 -1 -1 1 0 -2 1 -1 1 0 1 0 0 1 0 0 -1 2 -1 -1 0 0 0 -1 1 1 2 1 0 1 1 0 0 1 1 0 0 0 1 -1 0 1 2 0 0 2 -1 1 1 1 -1 0 -1 0 1 -1 1 1 0 3 2 1 0 1 -1 -1 2 0 1 0 2 0 -1 0 2 -2 0 0 1 0 1 1 1 0 2 1 0 0 0 0 -1 -2 0 0 0 0 1 0 1 0 0 1 1 -2 0 -1 -1 0 0 -1 2 0 0 -1 0 -1 0 1 0 1 0 2 1 1 0 0 1 0 -1 -2 1 1 -1 1 0 0 -1 1 0 1 0 -1 3 -1 -1 1 0 -1 -1 0 1 1 0 1 0 -1 -1 -1 -1 -1 0 1 0 0 1 0 0 -3 -1 -2 2 0 -1 -3 1 1 0 0 0 1 1 0 -1 1 -1 0 1 -2 1 -1 1 -1 0 -1 -1 0 -1 2 1 1 1 1 0 -1 -1 0 0 -1 0 -1 0 0 0 0 -2 -2 1 0 -1 2 0 0 0 1 1 0 0 0 1 0 -1 0 0 1 1 1 2 0 -1 0 1 -1 0 0 0 0 0 0 -3 -1 1 1 1 0 -1 0 0 0 -1 1 0 0 -2 -2 1 -1 0 0 -2 2 0 -1 -1 0 -1 0 1 1 0 1 1 1 1 1 0 -1 0 -2 0 -1 2 -2 0 0 1 -3 -1 -1 1 1 0 1 1 0 3 -1 1 2 0 1 1 -1 0 0 -1 1 0 0 -1 0 0 1 0 -1 2 -1 1 -1 0 1 0 0 0 2 -1 0 -1 0 0 1 0 -1 -1 1 0 0 0 1 0 1 -1 -1 0 1 -1 1 -1 0 1 -1 -1 1 0 -1 -1 1 0 0 -1 1 0 0 1 0 -1 -1 0 -2 2 0 0 2 0 1 -1 -1 2 0 2 0 0 0 0 -1 1 -1 0 -1 -3 1 0 -1 1 1 1 -1 0 -2 2 -1 0 0 0 0 1 0 1 2 0 -1 -1 0 -1 -1 0 -1 -1 -1 -1 2 0 1 0 0 -1 0 1 1 1 -1 -1 0 -1 0 -1 -1 1 0 0 0 -1 0 1 1 -1 0 1 0 0 0 -1 -1 -1 0 0 0 2 1 0 -2 0 -1 -1 1 -1 1 -1 1 1 1 0 0 0 0 2 1 -2 1 -1 0 -1 0 1 0 0 0 0 -2 0 1 1 -1 0 2 -1 -2 0 0 -2 0 1 1 1 0 1 0 1 0 0 0 -1 0 1 0 -2 -1 0 1 1 -1 0 3 -2 -1 0 2 -1 1 -2 0 -1 0 2 -2 0 -1 -1 2 0 0 0 1 -1 1 -2 -2 0 0 -1 0 -1 0 0 0 0 -1 1 -2 0 1 0 -1 0 -1 1 -1 -1 0 0 0 -1 1 -1 1 0 1 1 -1 0 0 1 -2 1 -1 0 -1 0 2 0 1 0 1 1 0 -1 2 0 -1 0 0 -2 1 0 0 1 -2 2 1 -1 1 1 0 0 -1 -1 -1 -1 1 -1 -1 2 0 1 1 -1 1 1 1 1 -1 -1 -1 -1 -1 0 -1 1 0 -1 -1 0 0 -1 1 -1 -1 1 0 1 0 -2 0 0 -2 0 1 -2 -1 -2 0 0 0 0 -1 1 -2 0 -1 -1 -1 0 -1 0 0 -1 1 -1 0 2 1 0 0 0 -1 -2 1 0 0 -1 -1 1 0 -2 0 -1 1 0 -1 0 0 2 -1 1 0 1 0 -1 -1 1 -1 0 -1 0 0 -2 1 -1 -1 1 0 0 2 0 0 0 0 1 -1 0 0 1 -1 -1 0 0 1 0 2 -1 -2 1 2 0 -1 1 2 -1 0 1 -1 1 0 2 0 0 1 -1 0 2 1 1 0 2 1 -1 1 0 1 0 -1 -2 0 -1 0 0 -1 0 1 0 0 0 1 1 0 -1 0 -1 -1 -1 1 0 1 1 2 -1 0 0 0 0 0 0 1 -1 0 0 0 -1 1 -2 1 1 -1 -1 0 -1 -3 0 -1 0 -1 1 -2 1 0 0 1 0 1 -1 -1 -1 1 0 -3 -1 0 0 1 -2 1 -1 0 -1 0 -1 -2 0 -1 1 0 2 0 1 0 0 -1 1 -1 0 0 -1 0 0 -1 0 2 0 0 0 2 1 0 0 0 -1 0 0 1 -1 0 0 2 0 0 1 -1 0 -1 -1 0 0 0 0 -1 0 0 0 1 0 -1 0 0 0 0 -1 1 0 -1 1 0 1 0 1 2 3 0 0 0 1 -2 0 1 1 -1 0 1 1 3 0 -2 0 0 0 1 0 -1 1 1 1 0 1 1 -1 -1 1 -2 -1 1 0 0 -1 1 0 2 0 0 -1 0 -1 2 -2 1 -1 -1 2 2 0 0 -2 0 0 -1 -1 -1 -2 0 1 0 0 0 0 -1 -1 1 1 1 0 0 0 0 2 0 -2 1 1 0 0 0 1 -2 -1 0 0 1 -1 0 1 -2 -1 0 0 0 0 0 1 1 3 0 0 0 0 -2 0 1 -2 -1 1 -1 1 1 0 1 -2 0 0 -1 0 1 1 -1 0 0 0 -1 0 -1 -1 1 2 1 1 0 0 0 -2 0 -1 1 -1 1 1 -1 -1 1 -1 1 1 0 -2 -1 2 0 0 0 -1 -1 -1 1 0 -3 0 0 0 0 0 0 1 -1 0 0 0 0 0 1 1 -3 -2 0 -1 1 1 0 -1 1 0 -1 1 1 2 1 0 0 -1 0 1 -1 -1 -1 1 1 -1 0 0 -1 0 1 0 0 -1 -1 0 -1 0 1 0 2 1 0 0 -1 1 -1 1 0 -1 0 1 -1 0 0 1 1 0 -1 0 0 -1 0 1 0 1 1 -1 -2 -1 -2 1 0 -2 -1 1 -2 0 0 -1 1 -2 0 -2 0 0 0 -2 0 1 0 0 -1 -1 1 0 0 -1 1 -2 1 -1 1 2 1 0 3 0 0 2 -1 1 2 1 0 0 0 0 0 0 1 -1 -1 1 -1 0 1 -2 0 0 -1 0 0 0 0 2 0 1 2 -1 -1 -1 1 0 1 -2 0 0 -1 0 0 2 1 -2 -1 0 -1 -1 -2 0 0 0 1 -1 -2 -1 1 -1 -2 1 1 1 0 -2 -2 0 2 0 0 -1 1 -1 -1 1 2 -1 0 1 0 -1 -1 0 0 -1 1 -1 0 0 -1 -2 1 -1 1 0 0 -1 -2 -1 1 -1 0 1 1 -1 2 1 0 -1 -1 1 0 -1 0 0 1 1 0 1 0 1 -1 1 0 -1 0 1 0 2 -1 -1 1 0 1 2 0 0 -2 -1 0 1 0 1 2 1 -1 1 0 2 1 1 -1 3 0 0 -2 0 1 1 0 1 0 0 -3 1 0 -1 0 -1 -1 0 0 -1 0 1 0 0 0 1 0 0 0 1 1 2 0 0 1 1 -1 -2 -2 -1 0 -1 1 0 1 -1 -2 0 1 0 1 -2 0 1 1 0 3 1 0 0 0 -1 1 0 -1 -1 1 0 0 1 -1 0 0 -1 -1 1 0 -1 1 0 0 2 0 -2 -1 0 0 1 1 1 0 -1 -1 1 2 -1 1 1 0 -1 0 -2 -1 0 -1 0 0 0 -1 2 -1 0 0 0 1 0 0 1 -1 -1 0 0 1 0 1 0 0 1 -1 0 3 0 -2 -1 1 1 -2 -1 2 0 1 1 1 0 0 0 0 -1 0 1 -2 0 -2 0 1 0 0 0 2 1 0 -1 0 0 -1 -1 1 -2 1 0 0 -1 0 0 1 0 0 0 0 -1 1 0 1 0 0 -2 -1 1 0 0 2 2 -1 1 -1 1 1 0 1 0 -1 0 -2 2 0 2 -1 1 1 0 0 3 1 -1 -1 2 -1 0 0 -1 2 0 1 -1 2 1 0 1 1 -1 -1 0 0 0 1 0 -2 0 1 0 -1 0 -1 -2 1 -1 0 -1 1 2 2 -1 0 -1 1 0 0 1 -1 1 0 0 -1 -1 0 -1 0 0 0 2 -1 -1 2 1 2 -1 -2 1 -1 -1 1 2 0 -1 -1 0 -1 0 -2 -1 0 0 -1 1 0 -1 -1 -1 1 1 1 0 0 -1 0 1 -1 0 0 4 0 0 -1 -1 0 0 0 0 -2 1 0 1 1 1 0 -1 0 0 0 2 0 1 -1 0 -1 0 0 0 1 -1 0 -1 0 0 1 1 1 -1 0 0 -1 1 1 1 -1 2 -2 -1 1 0 0 -1 1 1 0 0 1 1 0 0 0 -1 -1 0 1 1 0 -1 1 -2 0 1 -1 0 0 2 0 -1 -1 -1 0 0 0 1 1 -2 1 0 0 0 1 -1 0 1 0 1 1 -1 1 0 0 1 0 1 -2 0 2 1 1 3 1 -1 1 0 1 0 0 1 0 0 0 1 -1 0 -2 0 0 1 0 1 0 1 1 1 1 1 1 1 0 -1 -1 0 0 0 0 2 0 -1 0 -2 0 0 1 -1 0 -2 0 0 -1 -1 0 1 -1 0 -2 -1 -1 -1 0 0 0 1 0 -1 0 -1 0 0 0 0 -3 0 1 0 0 0 1 0 -2 0 0 2 2 1 1 -1 0 0 -1 -2 -1 0 -1 -1 -1 0 1 0 0 -2 -2 2 -1 1 1 -1 -1 -1 -2 0 -1 1 0 1 0 -1 1 -1 0 -2 0 0 0 -1 0 -1 0 0 -1 0 0 -2 1 -1 -1 -2 1 1 0 1 0 -1 -2 1 -1 0 1 0 2 0 -1 -2 0 1 1 0 -1 0 0 -1 0 0 0 0 0 1 -1 0 0 -1 1 -1 1 0 1 1 -1 1 0 1 0 1 0 -1 0 -1 -1 0 0 1 0 1 0 2 0 1 0 1 0 -1 -1 0 -1 2 0 2 0 -1 0 0 0 -1 2 0 0 -1 1 2 0 0 2 0 -1 0 1 -1 1 0 0 -1 2 1 -1 2 -1 0 3 1 -2 0 -1 1 2 2 -2 0 0 1 1 0 3 -2 0 2 0 3 1 2 0 -1 -1 -2 -1 -1 1 0 -2 0 1 4 -1 0 -2 0 0 1 1 1 3 1 0 -1 -1 -1 0 -1 -1 -1 1 0 0 0 0 -1 -2 -1 0 1 -1 2 0 0 -1 0 -2 0 1 0 2 1 0 0 1 0 -1 -2 -1 -1 0 0 1 -1 0 0 0 -1 -1 -1 1 0 1 -1 0 1 0 1 0 0 -1 1 0 1 0 0 -1 -3 0 1 0 0 0 -1 -1 1 1 2 -2 1 1 -1 0 -1 -1 -3 1 1 -1 1 0 0 1 0 1 0 1 0 0 0 1 2 -2 0 -3 -1 2 -1 1 1 0 -1 1 0 2 0 0 1 1 1 1 -1 -1 0 0 0 -1 -2 -1 -1 -1 0 0 0 -2 1 0 -1 0 0 0 -1 0 0 0 -1 0 -1 0 0 -2 -1 1 1 1 -1 2 1 1 0 -1 -1 2 -3 0 0 0 0 0 0 -1 2 0 0 -1 -1 0 -1 0 -1 -1 0 0 -1 -1 0 -1 0 1 0 1 0 0 0 0 0 0 -2 1 1 -1 0 -1 -1 -1 2 -1 0 -1 0 -1 1 -1 1 1 1 -1 0 1 0 -2 -1 0 0 -1 1 -1 1 0 -1 -2 1 0 0 1 -1 2 1 -2 0 0 0 0 1 2 -1 -1 0 -1 1 0 -2 1 1 1 -1 -1 -1 0 0 1 0 -1 0 2 -1 2 -1 0 0 0 1 0 1 -1 0 0 1 0 -1 1 0 0 -3 1 0 -1 1 -2 0 -2 1 -1 -3 1 1 0 0 0 0 0 0 0 0 0 1 -1 0 0 -1 -1 -1 0 1 -1 -1 0 0 -1 1 3 -1 1 2 0 0 0 2 -1 1 0 0 0 -1 0 1 2 0 -1 1 0 0 1 0 0 -1 1 -1 0 -1 0 1 1 1 0 0 0 -1 0 0 -1 0 2 0 0 0 0 -1 0 -1 0 3 0 0 1 -1 0 -1 1 2 0 1 1 2 -1 -2 0 1 1 0 0 0 1 0 0 -1 0 -2 0 0 2 -1 -1 -2 0 1 -1 -2 -1 2 -1 1 0 -1 -1 0 0 -2 0 1 0 -2 -3 0 -1 0 1 1 0 0 -1 0 0 -1 -1 0 1 0 0 0 -1 -1 0 1 -1 0 0 -1 0 1 0 0 0 -1 0 1 0 0 1 1 1 1 -1 1 0 2 -2 1 -2 -2 0 0 1 0 -2 1 1 0 0 1 -1 0 1 1 0 1 0 -1 1 1 0 0 0 0 -1 0 0 0 0 0 0 1 0 1 0 0 -2 1 1 1 0 1 -1 1 1 1 0 1 -1 1 0 2 -1 0 0 1 1 0 -1 1 -1 0 -2 0 -2 0 1 0 0 0 3 0 0 0 1 -1 -1 0 1 1 0 -1 -1 -2 1 -1 0 0 0 0 0 -1 1 -1 0 0 -1 0 1 -2 -1 0 -1 0 0 0 1 2 -1 0 -2 2 1 1 3 1 -1 1 1 0 1 1 0 -2 1 -1 0 -2 -1 0 0 0 0 1 0 0 1 1 1 -1 1 0 2 1 2 0 1 1 0 0 0 1 0 -2 1 1 0 0 1 1 -1 -1 1 -1 0 0 0 0 1 0 -1 1 0 0 0 1 -1 0 2 -2 0 0 -2 -2 -2 -2 0 1 0 -1 0 2 0 -2 -1 1 -1 -1 2 -1 2 -1 -1 2 -2 0 1 2 1 0 -2 0 0 0 -1 0 1 2 -1 1 1 0 -1 -1 0 0 1 0 1 -1 -1 0 0 0 2 1 0 0 -1 0 1 -1 0 1 -1 1 -1 1 -2 -1 0 2 -1 0 -1 3 -2 1 -2 0 1 3 0 2 -1 0 0 0 -1 2 -1 1 0 0 -1 -1 -1 0 0 1 2 -1 -2 2 0 -2 1 -2 1 -2 0 0 1 0 0 -1 -2 0 0 -1 -1 0 -2 1 1 0 0 0 1 0 0 2 -1 1 0 1 1 -1 1 0 1 1 -1 1 1 1 -1 1 0 0 -1 0 -1 1 0 -1 0 -2 0 -1 1 0 -2 0 1 1 1 -2 0 0 2 0 0 -2 -2 -1 2 1 -1 0 -1 0 1 -1 1 1 0 1 -1 0 0 0 1 -4 0 1 -1 0 2 1 -2 -1 -2 -1 1 0 0 -2 0 -1 -1 1 1 -1 1 1 0 1 0 1 0 1 1 1 0 -1 -1 0 -2 0 0 0 -1 -1 0 0 0 1 0 -1 0 0 1 -1 0 1 0 0 0 -1 2 -1 1 0 0 2 -1 1 0 1 -1 -1 0 1 0 -1 -2 0 -1 1 0 2 0 0 -2 2 1 -1 0 -1 0 0 1 -1 0 -1 0 -1 1 0 0 0 0 1 1 1 -2 2 1 1 1 0 1 0 -1 0 0 0 0 2 2 0 1 1 -1 0 -1 -1 0 -1 0 -2 1 0 2 -1 -1 0 -1 0 -1 1 0 0 0 1 -1 2 0 1 -1 2 0 -1 0 2 -1 0 1 0 -1 0 1 1 0 0 1 0 0 -1 0 0 0 1 -1 1 1 1 -2 0 1 -1 -1 -1 -1 1 -1 -2 0 -1 -2 0 -2 2 -1 1 0 -1 1 0 0 -1 -1 -1 0 0 0 1 2 -1 0 0 0 0 1 1 1 -1 2 -1 0 -1 -1 0 0 -1 -1 -3 1 0 0 -1 0 0 -1 0 -2 -1 0 2 0 1 1 1 0 -2 0 -1 1 -1 1 -1 -1 2 2 1 -2 1 -1 0 1 0 0 0 0 1 0 -1 1 1 0 -1 0 -1 0 1 0 1 1 0 -1 0 0 0 1 0 -2 0 2 -2 0 0 -1 1 0 0 -1 0 0 0 1 0 -1 1 2 0 -1 -1 0 1 -1 1 -2 -1 0 0 1 1 2 1 0 0 1 0 1 0 0 1 0 0 1 1 1 1 0 0 1 0 -2 0 0 0 0 0 0 -1 -1 -1 -1 1 1 0 1 -1 1 3 1 -1 0 -1 0 0 -1 -2 0 1 -1 1 1 -1 0 1 0 -1 0 -1 0 0 1 1 1 -1 -2 -1 0 -1 -1 -2 0 -1 1 0 -1 -1 -1 0 1 1 0 2 1 1 0 0 -1 -1 -1 -1 2 0 -2 -2 0 0 0 0 -1 -1 -1 0 2 0 -2 -1 -2 1 0 0 -1 2 0 -1 -1 -1 1 -1 2 -1 1 1 0 -1 1 -1 0 1 -3 0 1 0 0 1 -1 0 -4 2 -3 0 1 -1 -1 0 -1 0 0 -2 1 1 1 3 0 -1 -1 0 0 -1 0 2 1 1 -2 -1 2 0 0 0 0 1 1 0 1 1 1 -1 0 -1 1 -1 1 1 0 1 0 0 -1 1 -1 1 0 0 -2 -1 0 0 1 0 -1 0 0 1 1 0 1 2 3 0 2 1 1 0 0 -1 -1 1 0 0 -1 0 -1 -1 1 2 0 1 0 1 1 1 1 -1 -2 -2 0 1 0 -1 0 1 -1 0 1 1 -1 0 1 1 -2 -1 0 0 -1 -1 1 1 0 1 -1 2 2 -1 0 -1 1 0 1 1 1 -1 1 2 0 -2 1 2 -1 0 0 0 0 0 0 0 1 0 0 1 0 0 -1 0 0 0 -1 1 1 1 -2 -1 -1 0 0 -1 -1 2 0 -2 -1 0 1 -2 0 -1 0 0 0 -1 -3 0 -1 -1 -2 0 2 -1 1 -1 3 -2 0 0 0 -1 1 0 0 1 0 0 -1 0 2 -2 0 -1 0 -1 1 -1 0 0 0 2 2 2 1 1 1 1 0 1 -1 -1 0 0 0 -1 0 -1 -1 -1 0 0 -1 -1 0 -1 2 -1 0 -1 1 1 1 -2 -1 -1 0 1 -1 -1 0 -1 0 0 1 -1 -2 -1 1 -1 1 0 2 1 0 -2 0 2 1 1 -1 -1 0 -1 0 1 1 -1 0 0 0 0 0 1 -1 0 0 -1 -1 1 0 0 1 0 -1 -1 -1 0 1 -1 0 1 -2 1 0 0 1 0 -1 1 1 -1 1 1 -1 1 2 1 -1 1 0 1 -1 -1 2 1 1 0 -1 1 1 -1 0 0 0 -1 -2 0 0 0 0 0 1 -1 -2 -2 -1 1 -1 0 -1 -1 0 -1 1 1 1 1 -1 -1 -1 -1 2 2 -1 -2 1 1 -1 -2 0 0 -1 0 0 0 1 0 2 2 0 -1 -1 -1 0 0 0 -1 0 0 2 0 -1 0 2 0 1 2 0 0 2 0 -1 2 0 -1 1 1 -2 1 0 0 1 1 1 1 1 1 0 1 0 2 0 -1 2 0 1 1 0 0 0 -1 0 1 -1 0 1 1 0 0 -1 1 1 1 0 1 0 0 -1 0 2 0 0 0 0 0 0 -1 0 -1 -1 -1 1 0 -1 -1 0 -1 -2 -1 1 2 0 0 1 0 2 0 0 0 0 0 0 1 1 1 1 0 -2 1 -1 0 0 1 1 0 0 -2 0 0 -2 0 0 0 0 -1 0 -1 -1 2 -1 0 -1 -1 -1 0 0 -2 0 2 -1 0 -1 1 -1 1 0 0 1 3 0 1 2 -2 -1 -1 -1 1 2 -1 1 -1 -1 1 -1 0 1 0 1 0 1 0 3 -1 0 -1 2 0 0 0 1 3 -2 -1 0 -1 1 1 0 0 0 -1 -1 0 0 0 1 0 0 0 0 0 0 1 -1 -2 -2 -2 -2 -2 -1 1 0 1 -2 0 0 1 1 -1 1 0 0 0 0 0 -2 0 1 2 -1 0 0 1 1 0 -1 1 -1 3 1 -1 2 0 -2 -1 2 1 1 2 0 0 0 1 -2 -1 1 -2 -2 -1 -2 -2 -1 -2 1 -1 2 0 0 1 -1 0 1 1 0 0 1 0 -1 -1 0 -2 0 -1 1 1 0 -1 -1 0 0 1 0 0 -1 -2 1 -1 0 1 -1 0 -2 0 0 -1 -1 0 0 0 1 0 0 0 0 1 0 0 0 -1 0 0 2 0 0 -1 0 0 -1 2 0 1 0 -1 1 0 0 1 -1 1 0 -1 0 0 0 1 1 -1 -1 0 0 0 0 1 0 -1 0 1 -2 1 1 -1 -1 0 -1 -1 1 0 -1 1 -2 0 0 0 -1 -1 0 0 2 0 2 -1 1 -1 0 2 1 0 -1 1 0 3 1 0 -1 1 -1 0 -2 0 1 2 0 -1 0 -2 0 0 0 -1 1 0 1 -1 0 1 0 0 0 -2 -1 2 0 0 0 1 0 0 2 0 1 -1 -1 1 0 0 1 0 0 0 -2 0 1 0 1 -1 -1 -1 1 -1 -2 2 -2 0 -1 -1 -2 0 -1 1 0 0 0 -1 0 0 0 1 -1 -1 1 0 0 0 0 0 0 -2 1 0 1 0 1 1 -1 0 -1 1 1 -1 1 0 0 -1 -1 0 1 0 0 0 0 -1 0 0 2 -1 -1 -1 0 0 2 2 0 -1 1 0 0 -1 1 0 -1 1 0 0 1 -1 0 1 -1 2 0 1 -1 0 0 0 0 -2 0 1 -2 -1 0 -1 0 1 -2 1 1 0 0 0 0 -2 1 0 -1 -2 0 1 1 1 2 0 1 -1 -1 0 -1 2 -1 1 0 -1 1 1 -2 -1 1 2 0 -1 1 -2 2 2 -1 0 -1 1 1 1 0 1 1 1 3 1 0 1 1 0 0 -1 2 0 0 -2 -1 0 1 -1 2 1 1 2 -1 -1 1 0 1 0 -1 -1 0 1 -1 -1 -1 -1 0 -1 -2 1 1 0 -2 0 0 -1 0 -1 1 -1 -2 0 0 0 0 0 1 1 -1 0 0 1 0 -1 0 0 2 0 0 2 -1 -1 0 0 1 0 0 0 0 1 1 1 1 1 0 0 -1 -1 1 -2 0 -1 -1 -1 0 1 1 -1 0 0 1 -2 -2 0 1 1 -1 1 2 0 -1 1 0 1 0 1 -1 0 0 -1 0 1 -1 0 -1 -2 1 0 1 0 -2 0 -1 0 0 1 -2 0 0 0 2 -1 -1 0 0 1 -1 -3 1 -1 -1 -1 1 1 1 -1 2 0 -1 0 -1 -1 0 -1 -1 1 -1 0 1 0 0 0 2 0 1 -1 1 0 2 -1 0 0 -1 0 0 2 -1 0 1 -2 2 2 1 0 1 2 1 1 0 1 -1 1 0 2 -1 0 0 -1 -1 -1 0 0 0 -1 1 -1 1 0 0 0 0 0 0 0 2 2 0 -3 0 0 -2 1 0 -3 0 -1 0 -1 1 2 -1 -1 1 -1 0 -3 0 0 0 1 0 0 -1 1 1 -1 0 -1 2 1 0 -2 1 -1 0 -2 1 2 1 1 0 1 0 -2 -1 -2 0 2 -1 0 -1 0 0 1 1 -1 0 0 2 1 2 -2 0 2 0 -1 1 1 1 0 0 -1 0 0 -1 0 0 0 0 0 -1 1 0 -1 0 -1 -1 -1 0 0 1 0 0 -1 0 1 -1 2 0 1 0 -1 1 1 -1 1 -1 0 -1 0 -1 -1 1 0 2 -1 0 0 1 -1 -1 1 -1 1 1 0 2 -2 0 -1 0 0 0 0 0 -1 1 -1 -1 2 0 -1 3 1 1 -1 1 0 1 -1 -1 0 1 -1 0 -1 -1 1 -1 0 0 0 0 0 2 -1 0 1 0 -1 0 0 -1 -1 1 0 1 0 0 0 0 0 1 0 -1 0 0 -1 0 -1 1 -1 0 -1 -1 0 0 1 1 0 -1 -1 2 -1 0 -2 -2 1 0 0 0 0 0 0 -2 1 0 1 -2 -1 -1 -1 0 -1 0 -1 2 0 -1 0 -1 0 0 0 0 2 2 -1 1 1 0 0 -1 0 1 -2 0 1 1 0 0 -1 1 0 0 1 0 0 0 -1 2 1 1 -1 2 1 -1 -2 -1 0 1 1 -1 0 1 0 0 1 -1 -3 0 -1 1 0 2 0 3 1 1 0 1 0 2 0 -1 0 0 2 0 -2 -1 1 0 0 0 1 1 0 2 2 2 -1 1 0 -2 -2 -1 0 0 1 0 0 0 1 -1 1 0 -3 1 2 -1 0 0 1 1 2 -1 1 -1 0 0 0 1 0 -1 0 0 -1 -1 0 2 2 0 -2 0 1 0 1 0 0 0 -2 0 -2 2 0 0 1 -1 0 0 1 -1 -1 0 0 -1 1 2 0 0 -2 -1 1 2 0 -1 1 -1 0 0 0 0 0 0 -1 0 2 0 1 0 2 0 -1 1 1 1 -2 0 0 1 0 1 -1 -1 -1 2 0 0 1 -2 -3 0 1 0 1 1 0 -1 1 0 0 0 -1 0 -1 1 0 0 1 1 -2 1 0 -2 0 1 0 0 1 0 -1 0 -1 1 0 0 0 1 -1 -1 -1 1 2 0 1 -1 0 0 1 1 -2 0 0 -1 -2 0 0 1 0 1 -1 -1 1 -1 -1 0 0 0 1 0 -1 1 1 0 -1 0 0 1 0 0 0 1 -1 0 1 1 0 1 1 0 1 0 -1 1 -1 1 1 0 1 0 0 0 0 1 -1 0 1 -1 1 2 2 0 1 1 1 0 0 1 0 1 0 1 0 0 -1 2 1 -1 0 -2 -1 -2 0 1 0 0 1 0 -2 -1 0 0 1 2 -1 0 0 -1 1 1 -2 0 2 0 0 -1 0 -1 1 0 1 -1 -1 0 0 -1 0 -2 -1 1 1 -1 1 0 -1 1 -1 1 -1 0 0 -1 -1 -1 1 0 0 0 -1 -2 1 1 0 2 0 0 -1 0 0 0 1 -2 -1 -1 0 -1 0 -1 2 1 -1 1 1 1 0 0 -1 0 2 -2 1 0 1 -1 -3 -1 -1 1 0 -1 2 0 -2 -1 1 -2 0 -1 1 0 -2 0 1 0 0 1 -1 -1 0 1 -1 0 0 0 1 0 -1 0 1 0 -1 -1 1 -2 1 0 0 0 -1 0 1 0 0 -1 0 0 -1 -1 1 2 -2 1 0 0 0 1 0 0 -2 0 1 -1 -2 0 1 2 -1 -1 1 -1 0 0 -1 -1 1 0 0 1 0 0 0 0 -2 1 0 0 0 1 -1 1 -1 -1 0 -1 -3 1 0 1 0 -1 -1 -2 0 0 0 0 1 0 2 1 1 -1 -1 1 -1 0 0 1 0 -2 0 0 -2 1 2 0 -1 0 -1 -1 1 2 0 -1 -2 0 0 -2 -1 -1 1 -2 0 1 1 0 1 -1 0 -1 2 -1 0 1 1 0 0 -1 0 0 2 0 1 0 0 1 1 3 1 -1 -2 3 2 2 0 -1 -2 2 0 1 0 0 1 0 0 2 -1 0 -1 1 -1 -1 0 0 -1 -1 -1 0 -1 -1 0 0 0 -1 -1 0 1 -1 -1 0 0 -1 -1 1 2 0 -1 0 0 1 0 1 1 1 -1 -2 -2 -2 0 1 -1 0 -1 1 1 0 -1 0 -1 -1 1 -1 1 -1 -1 0 0 1 0 0 -1 0 2 1 0 1 0 -1 0 2 1 0 0 1 1 1 0 1 1 -2 -1 -1 -1 -1 -1 0 0 0 1 0 0 0 -1 -1 -1 -2 -1 1 -1 1 0 0 -1 0 -1 0 -1 1 2 0 -1 -1 0 1 0 -1 -1 -1 0 0 2 0 -1 0 -1 0 0 0 0 -1 1 -1 1 0 -1 0 -1 0 0 1 1 0 1 0 -2 0 0 1 -1 2 0 0 -1 0 0 0 1 1 0 0 -1 -1 1 1 1 2 0 0 0 0 1 1 0 0 1 0 0 0 1 -2 1 1 0 0 0 -1 -2 0 -1 1 1 -2 -2 1 1 1 -2 0 0 1 1 -3 2 -1 0 -1 0 -2 0 0 0 -1 -1 0 -1 -1 -1 -1 0 -1 1 0 0 -1 0 1 -1 1 -1 -1 -1 1 2 2 1 1 -1 0 -1 0 0 2 0 -2 -1 0 1 -2 -1 0 -1 0 -1 2 -1 -1 1 0 1 0 2 -1 -1 0 0 2 0 0 0 0 -1 1 1 0 1 0 -1 0 -1 -1 -1 -1 1 -1 1 1 0 0 0 0 1 1 -1 -1 1 -2 -1 1 -1 -1 0 -1 0 -1 1 1 0 -2 -1 -1 -1 -1 0 0 1 1 1 0 0 0 0 1 0 0 0 1 1 0 -1 0 -2 0 0 -1 -2 1 -2 2 -1 0 0 0 -2 -1 1 -1 -1 -1 0 1 2 -1 0 0 0 -3 -1 -1 0 0 -1 0 2 -1 -1 0 1 -1 0 0 0 3 1 0 0 0 0 0 0 -1 0 -1 -1 -1 1 -2 0 0 -1 0 -1 0 1 -2 2 -1 0 0 1 0 1 0 1 -1 1 -1 -1 0 -1 -1 -1 -1 -1 0 0 0 0 -1 -2 -1 0 -1 -1 0 -1 0 1 -1 0 -2 0 0 1 0 -2 -2 0 1 -1 -1 0 1 0 0 1 -1 1 -1 -1 -1 0 0 -1 0 0 -1 1 0 0 -1 0 -1 1 -1 0 1 -1 0 -3 1 0 -1 0 0 -1 1 -1 1 -1 -2 -1 0 -1 0 0 1 -1 -1 1 0 -1 -1 -4 1 0 1 -2 -1 0 1 0 1 0 0 0 -2 -1 0 1 0 0 -1 0 -2 0 -3 0 0 1 1 0 0 -1 2 -1 1 -1 1 0 0 0 -2 -2 -1 -1 -1 0 -1 -1 0 0 0 0 -3 3 1 -1 -1 1 0 -1 1 -1 1 -1 0 -1 -2 -1 1 0 0 1 4 1 -1 1 0 0 0 -1 1 0 1 2 1 0 -1 1 1 0 0 -2 2 -1 -1 0 0 2 0 -1 -1 0 1 0 -1 1 1 0 1 0 0 0 -1 1 -2 -1 0 1 1 2 0 1 1 1 0 -1 0 -1 -1 0 0 -1 -2 -1 0 0 1 1 -1 -2 -2 -1 -1 0 0 0 -1 -1 0 -2 -1 1 1 1 1 0 0 0 0 -1 0 1 1 0 -1 0 0 0 3 0 0 2 1 0 0 1 1 1 -1 -1 0 -2 2 0 1 -1 0 0 1 -1 0 0 2 0 1 -2 2 0 -1 1 0 -1 0 0 1 0 -1 1 1 0 1 -2 0 1 2 0 -1 0 0 0 -1 2 2 2 0 0 1 0 1 1 -1 0 0 -1 0 0 -1 2 1 0 1 0 2 1 1 1 1 1 0 0 0 -1 0 2 1 -1 0 1 0 -1 1 -1 1 -2 -1 -1 0 1 0 0 -1 0 0 -1 0 0 0 1 -1 -2 1 1 -1 1 -1 0 0 0 -1 0 -1 1 0 0 0 2 0 -1 -2 -2 0 0 -1 1 1 0 1 0 1 0 -1 -1 -1 0 -1 1 -1 0 0 -1 -1 2 0 -1 2 0 0 0 1 2 0 0 0 1 0 0 1 0 -1 -1 0 2 2 -2 -3 -2 -1 0 0 0 1 3 0 0 0 -2 1 2 1 0 0 0 -1 -1 -1 1 2 0 1 1 0 -1 0 0 -2 0 2 0 -1 -1 0 -2 0 2 1 0 0 2 0 -1 -2 -1 -2 0 0 1 0 -1 0 -1 1 0 -1 -1 0 1 0 0 0 0 -1 0 3 1 0 0 -1 1 0 0 -1 2 -2 -2 -1 -1 -1 -2 -1 -1 -2 0 0 0 0 0 -1 0 0 0 -1 0 1 0 1 0 1 2 -1 -2 -2 2 -1 -2 0 0 0 1 -1 -1 0 0 -1 -1 0 0 0 0 -1 0 1 1 2 0 0 0 -1 2 0 1 0 1 1 1 0 -1 -1 -1 0 1 1 0 -1 1 0 -1 -1 1 2 1 -1 1 -1 0 0 0 0 1 1 1 -1 0 0 0 0 0 1 0 0 1 -1 0 0 1 1 -1 1 -2 1 -1 0 0 0 2 2 0 -1 0 0 1 1 -1 1 0 -1 1 0 0 1 -2 1 -1 -1 1 1 1 0 1 -1 -2 0 0 1 0 0 0 0 -1 1 -1 2 0 1 0 2 0 0 0 0 2 1 -3 1 0 -2 0 -1 0 0 0 2 1 0 0 0 1 0 2 0 0 0 -1 1 1 1 1 -1 0 -2 0 0 -1 3 1 1 1 1 -2 0 1 0 0 0 0 1 0 1 0 0 2 -1 0 -1 -1 -1 2 1 0 -1 -1 -1 1 0 -1 1 -1 -1 -3 0 0 0 0 2 0 0 0 -1 1 0 1 1 0 0 1 -1 -2 0 0 -1 -1 -1 0 0 0 -1 -1 1 1 1 0 0 -1 -1 0 2 -1 1 -1 2 0 -1 0 0 -1 -1 3 -1 -2 0 -1 1 -1 1 1 1 -1 0 0 1 1 -1 -3 0 -1 1 0 0 0 0 -2 0 1 0 0 -2 -1 1 -2 0 0 -1 -1 2 0 -2 0 2 -1 0 2 0 1 2 0 0 0 0 1 0 -1 0 1 0 -2 1 0 0 0 0 -2 -1 0 -2 -1 0 0 -2 1 1 -1 -1 -2 1 0 0 -1 1 0 1 0 1 1 1 1 -1 1 -1 -2 0 -1 0 0 2 -1 0 1 -1 -1 0 1 -1 -1 1 1 0 -3 1 -1 0 1 1 -1 0 1 -1 0 -1 -1 0 -1 -1 -1 0 0 -1 0 1 0 0 -1 0 0 1 0 0 1 -1 0 0 -1 0 0 -1 0 -1 1 2 0 2 0 0 -1 0 1 -1 0 0 -1 1 0 1 0 -1 1 -1 1 0 1 1 0 1 1 1 -1 -1 -2 1 1 0 1 3 1 -1 0 1 1 -1 1 -1 0 -1 -1 -1 -1 1 0 -3 -1 1 0 -1 -1 -1 -1 -1 -1 -2 0 0 1 -1 0 -2 1 0 -1 1 1 1 -1 -1 0 1 0 1 0 0 0 1 0 1 0 1 -1 1 0 -2 2 -3 0 1 -1 -1 0 1 1 1 -1 0 0 0 -1 0 0 -2 1 0 1 1 -1 -1 0 0 0 1 0 -1 0 0 1 2 -1 0 0 1 0 -1 0 0 1 1 2 -1 0 -1 1 1 1 0 1 0 1 1 0 0 -1 0 0 1 0 -2 0 -1 1 2 0 -1 1 -1 1 1 -1 1 1 0 1 -1 -1 0 0 0 -1 1 1 -1 0 0 -1 0 1 0 -1 1 0 0 0 0 0 1 1 -1 0 0 1 1 -1 0 2 -1 0 0 2 -1 0 0 0 1 1 0 2 -1 0 -1 2 1 1 -1 1 1 0 0 1 0 1 0 0 1 1 -1 -2 1 1 -1 1 0 1 -1 -1 0 0 0 0 0 -1 -2 0 -1 -1 1 1 -2 0 -1 -1 3 -2 0 0 0 0 1 0 1 0 -1 0 -1 0 1 1 -1 -1 -1 0 -2 2 0 -2 0 0 -2 -1 -1 1 -1 0 1 1 -1 -1 -1 0 1 -1 1 0 0 2 -1 -2 0 0 -1 0 0 1 2 0 1 1 0 0 -2 2 -1 -1 2 1 2 0 0 0 0 -1 1 1 1 0 0 0 -1 0 -2 0 -1 0 1 1 -2 -2 -1 1 0 0 -1 0 0 0 -1 2 0 0 -1 1 0 -1 -1 1 -2 1 -1 -1 -1 0 -1 -1 -1 0 -1 0 0 0 0 1 1 0 0 0 1 0 0 2 0 2 -1 -1 0 -2 0 -1 -1 0 0 -1 0 -1 0 0 -1 1 1 0 -2 1 0 -1 0 -1 0 -1 -2 -2 0 2 1 1 1 -1 0 0 1 -1 1 1 -1 2 0 0 0 -1 0 0 1 -1 1 1 -2 2 2 0 1 0 2 1 -1 0 0 -2 0 0 0 2 1 -1 0 0 -1 0 0 1 0 1 0 2 -1 -2 0 0 0 0 1 1 -1 -1 0 -1 1 1 2 0 1 1 -2 -2 0 -1 2 3 -1 0 -1 -1 0 0 -1 -2 0 0 1 0 1 0 1 1 -2 0 -1 0 -1 0 0 -1 0 0 1 -2 0 -3 1 0 -1 0 -1 -1 -1 0 0 0 -2 -1 -1 0 1 0 1 0 0 1 -1 -1 0 -1 1 0 2 0 0 -1 0 -1 -1 1 -1 0 -1 0 1 0 -1 -1 1 1 0 1 -1 -2 1 1 0 0 3 0 0 0 2 -2 0 -2 -2 -1 -1 0 0 1 0 -1 -1 -1 0 1 0 1 1 -1 0 0 1 -1 0 -1 1 0 0 -1 -1 -3 1 1 0 0 0 1 -1 0 0 -1 1 -2 0 0 -1 1 -1 0 0 0 1 0 0 -2 -1 1 -1 0 0 0 0 1 0 1 1 -1 0 -1 1 2 1 1 -1 1 0 -1 0 -2 1 -1 0 0 0 0 2 -1 -1 0 -2 0 0 -1 0 0 2 0 0 -1 0 -2 -1 1 0 1 -1 2 1 -1 -1 -1 0 1 0 0 0 -1 1 2 -2 0 0 1 1 0 -2 -1 -1 0 0 -1 1 1 1 0 1 0 2 1 0 0 2 1 1 0 1 1 -1 0 -2 1 -1 0 0 1 -2 -1 0 0 0 2 -3 -1 0 1 0 -1 0 1 -1 0 -2 -1 0 2 0 -1 0 3 0 0 0 -1 0 1 -3 1 -1 0 1 0 1 0 0 0 -1 0 1 0 -1 0 -1 -2 -1 3 0 0 2 0 1 -1 -2 1 0 0 0 0 2 -1 0 1 -1 1 -1 1 1 1 -1 0 0 0 0 -1 1 1 0 2 0 1 2 -1 0 0 0 0 0 -1 0 2 0 0 2 0 0 0 1 0 -2 0 2 0 1 -1 0 0 0 1 1 1 -1 -1 -1 0 -2 0 0 1 1 -1 0 1 0 0 1 0 1 0 0 -1 1 1 1 -2 2 1 0 0 0 0 0 0 0 0 -1 0 0 -1 1 -1 0 -1 -1 1 0 -1 1 -1 1 -1 0 0 -1 1 0 1 0 0 -1 0 1 0 0 1 0 -2 0 0 -1 0 1 1 -1 0 1 -1 1 -1 1 0 1 -1 0 -1 0 0 0 -1 -1 0 -1 1 0 2 1 1 0 0 0 -1 -1 -1 3 0 -1 0 -1 1 0 -2 -1 1 -1 1 1 0 0 -1 -1 0 0 -1 0 0 1 -2 0 -1 -2 1 1 1 -2 2 0 0 0 0 0 -1 -1 1 0 1 -1 -1 -1 -1 0 -2 -1 -1 -1 0 -1 -1 2 -2 0 -1 0 0 0 2 0 0 0 1 1 0 0 -1 -1 1 -1 0 0 -1 -1 -1 0 1 2 1 -1 1 0 0 -2 2 2 -1 0 0 -1 1 0 0 -1 0 0 0 1 -3 0 -1 1 -1 -1 2 0 -1 1 0 0 -1 1 1 1 0 0 1 1 0 0 0 -1 -2 0 0 1 -1 1 0 -1 -2 1 1 -1 1 0 0 1 -1 -2 -1 2 0 -3 -1 0 1 -1 0 1 0 0 -2 1 2 -1 1 -1
0.00000 0.04991 0.09963 0.14917 0.19852 0.24770 0.29670 0.34552 0.39417 0.44265 0.49096 0.53910 0.58708 0.63488 0.68253 0.73002 0.77734 0.82451 0.87152 0.91837 0.96507 1.01162 1.05802 1.10427 1.15037 1.19633 1.24214 1.28781 1.33333 1.37872 1.42396 1.46907 1.51404 1.55887 1.60357 1.64814 1.69257 1.73687 1.78105 1.82509 1.86901 1.91280 1.95646 2.00000 2.04342 2.08671 2.12988 2.17294 2.21587 2.25869 2.30139 2.34397 2.38643 2.42879 2.47103 2.51315 2.55517 2.59707 2.63886 2.68055 2.72213 2.76360 2.80496 2.84621 2.88737 2.92841 2.96936 3.01020 3.05094 3.09158 3.13212 3.17256 3.21290 3.25314 3.29329 3.33333 3.37329 3.41314 3.45290 3.49257 3.53215 3.57163 3.61102 3.65032 3.68953 3.72865 3.76767 3.80661 3.84546 3.88423 3.92291 3.96150 4.00000 4.03842 4.07675 4.11500 4.15317 4.19125 4.22925 4.26717 4.30501 4.34276 4.38044 4.41804 4.45555 4.49299 4.53035 4.56763 4.60483 4.64196 4.67901 4.71598 4.75288 4.78970 4.82645 4.86313 4.89973 4.93625 4.97271 5.00909 5.04540 5.08164 5.11780 5.15390 5.18993 5.22588 5.26177 5.29758 5.33333 5.36901 5.40463 5.44017 5.47565 5.51106 5.54640 5.58168 5.61689 5.65204 5.68712 5.72214 5.75709 5.79198 5.82681 5.86157 5.89627 5.93091 5.96549 6.00000 6.03445 6.06884 6.10317 6.13744 6.17165 6.20580 6.23989 6.27392 6.30789 6.34181 6.37566 6.40946 6.44320 6.47688 6.51050 6.54407 6.57758 6.61103 6.64443 6.67777 6.71106 6.74429 6.77747 6.81059 6.84366 6.87668 6.90964 6.94254 6.97539 7.00820 7.04094 7.07364 7.10628 7.13887 7.17141 7.20390 7.23633 7.26872 7.30105 7.33333 7.36557 7.39775 7.42988 7.46197 7.49400 7.52598 7.55792 7.58981 7.62164 7.65343 7.68518 7.71687 7.74852 7.78012 7.81167 7.84317 7.87463 7.90604 7.93741 7.96873 8.00000 8.03123 8.06241 8.09354 8.12464 8.15568 8.18668 8.21764 8.24855 8.27942 8.31024 8.34102 8.37176 8.40245 8.43310 8.46371 8.49427 8.52480 8.55527 8.58571 8.61610 8.64646 8.67677 8.70703 8.73726 8.76745 8.79759 8.82769 8.85776 8.88778 8.91776 8.94770 8.97760 9.00746 9.03728 9.06706 9.09681 9.12651 9.15617 9.18579 9.21538 9.24493 9.27443 9.30390 9.33333 9.36273 9.39208 9.42140 9.45068 9.47992 9.50912 9.53829 9.56742 9.59651 9.62557 9.65459 9.68357 9.71251 9.74142 9.77030 9.79914 9.82794 9.85670 9.88543 9.91413 9.94279 9.97141 10.00000 10.02855 10.05707 10.08556 10.11401 10.14242 10.17080 10.19915 10.22746 10.25574 10.28399 10.31220 10.34037 10.36852 10.39663 10.42471 10.45275 10.48076 10.50874 10.53669 10.56460 10.59248 10.62033 10.64814 10.67592 10.70368 10.73139 10.75908 10.78674 10.81436 10.84195 10.86951 10.89704 10.92454 10.95201 10.97944 11.00685 11.03422 11.06157 11.08888 11.11616 11.14341 11.17063 11.19783 11.22499 11.25212 11.27922 11.30629 11.33333 11.36035 11.38733 11.41428 11.44121 11.46810 11.49497 11.52180 11.54861 11.57539 11.60214 11.62886 11.65555 11.68222 11.70885 11.73546 11.76204 11.78859 11.81511 11.84161 11.86808 11.89452 11.92093 11.94731 11.97367 12.00000 12.02630 12.05258 12.07882 12.10505 12.13124 12.15741 12.18355 12.20966 12.23575 12.26181 12.28784 12.31385 12.33983 12.36578 12.39171 12.41761 12.44349 12.46934 12.49516 12.52096 12.54673 12.57248 12.59820 12.62390 12.64957 12.67521 12.70083 12.72643 12.75200 12.77754 12.80306 12.82856 12.85403 12.87947 12.90489 12.93029 12.95566 12.98101 13.00633 13.03163 13.05690 13.08215 13.10738 13.13258 13.15776 13.18291 13.20804 13.23315 13.25823 13.28329 13.30832 13.33333 13.35832 13.38329 13.40823 13.43315 13.45804 13.48291 13.50776 13.53259 13.55739 13.58217 13.60693 13.63166 13.65638 13.68107 13.70573 13.73038 13.75500 13.77960 13.80418 13.82873 13.85326 13.87778 13.90226 13.92673 13.95118 13.97560 14.00000 14.02438 14.04874 14.07307 14.09739 14.12168 14.14595 14.17020 14.19443 14.21864 14.24282 14.26699 14.29113 14.31526 14.33936 14.36344 14.38750 14.41154 14.43555 14.45955 14.48353 14.50748 14.53142 14.55533 14.57923 14.60310 14.62696 14.65079 14.67460 14.69839 14.72217 14.74592 14.76965 14.79336 14.81706 14.84073 14.86438 14.88801 14.91163 14.93522 14.95879 14.98235 15.00588 15.02940 15.05289 15.07637 15.09982 15.12326 15.14668 15.17008 15.19346 15.21682 15.24016 15.26348 15.28678 15.31007 15.33333 15.35658 15.37981 15.40302 15.42621 15.44938 15.47253 15.49566 15.51878 15.54188 15.56496 15.58802 15.61106 15.63408 15.65709 15.68007 15.70304 15.72599 15.74893 15.77184 15.79474 15.81761 15.84048 15.86332 15.88614 15.90895 15.93174 15.95451 15.97726 16.00000 16.02272 16.04542 16.06810 16.09077 16.11342 16.13605 16.15866 16.18126 16.20384 16.22640 16.24894 16.27147 16.29398 16.31647 16.33895 16.36141 16.38385 16.40628 16.42869 16.45108 16.47345 16.49581 16.51815 16.54048 16.56278 16.58507 16.60735 16.62961 16.65185 16.67407 16.69628 16.71847 16.74065 16.76281 16.78495 16.80708 16.82919 16.85128 16.87336 16.89542 16.91747 16.93950 16.96151 16.98351 17.00549 17.02746 17.04941 17.07134 17.09326 17.11517 17.13705 17.15892 17.18078 17.20262 17.22444 17.24625 17.26805 17.28982 17.31159 17.33333 17.35506 17.37678 17.39848 17.42017 17.44184 17.46349 17.48513 17.50676 17.52837 17.54996 17.57154 17.59310 17.61465 17.63619 17.65770 17.67921 17.70070 17.72217 17.74363 17.76508 17.78651 17.80792 17.82932 17.85071 17.87208 17.89344 17.91478 17.93611 17.95742 17.97872 18.00000 18.02127 18.04252 18.06376 18.08499 18.10620 18.12740 18.14858 18.16975 18.19091 18.21205 18.23317 18.25429 18.27539 18.29647 18.31754 18.33860 18.35964 18.38067 18.40168 18.42268 18.44367 18.46464 18.48560 18.50654 18.52748 18.54839 18.56930 18.59019 18.61106 18.63193 18.65277 18.67361 18.69443 18.71524 18.73604 18.75682 18.77759 18.79834 18.81908 18.83981 18.86052 18.88123 18.90191 18.92259 18.94325 18.96390 18.98453 19.00515 19.02576 19.04636 19.06694 19.08751 19.10807 19.12861 19.14914 19.16966 19.19016 19.21065 19.23113 19.25160 19.27205 19.29249 19.31292 19.33333 19.35374 19.37412 19.39450 19.41486 19.43522 19.45555 19.47588 19.49619 19.51649 19.53678 19.55706 19.57732 19.59757 19.61781 19.63803 19.65825 19.67845 19.69864 19.71881 19.73898 19.75913 19.77927 19.79940 19.81951 19.83961 19.85970 19.87978 19.89985 19.91990 19.93995 19.95998 19.97999
