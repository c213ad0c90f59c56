1 5 7 8 9 10 7 4 2 -2 -5 -9 -10 -10 -11 -6 -4 2 4 6 10 10 11 8 6 3 -1 -5 -9 -9 -10 -8 -7 -3 0 3 7 8 10 9 10 6 3 -1 -5 -9 -9 -10 -8 -8 -4 1 5 5 7 10 10 8 6 1 -1 -4 -8 -11 -11 -8 -9 -4 -1 3 6 9 11 10 10 5 2 -1 -8 -8 -9 -11 -9 -8 -6 -1 2 6 9 11 10 8 6 0 0 -6 -7 -11 -11 -9 -5 -3 -1 3 6 9 9 10 7 5 1 -3 -5 -8 -9 -9 -8 -8 -3 -1 4 9 9 10 10 8 5 1 -1 -5 -9 -9 -9 -8 -6 -2 0 3 7 10 11 9 7 5 3 -1 -7 -9 -11 -11 -8 -6 -1 3 6 9 9 9 10 10 4 -1 -3 -5 -10 -9 -10 -7 -4 -2 4 5 7 12 9 11 6 2 0 -4 -7 -9 -9 -12 -8 -5 1 1 6 7 9 10 9 7 2 -1 -4 -7 -10 -9 -10 -5 -4 0 4 7 11 10 9 9 4 0 -1 -6 -7 -11 -13 -8 -6 -1 1 5 8 9 10 8 8 3 0 -2 -5 -10 -8 -10 -7 -5 -2 2 7 9 10 8 8 8 4 -1 -5 -7 -9 -10 -8 -8 -4 -1 3 8 9 10 10 8 7 4 -1 -5 -7 -10 -10 -9 -7 -2 2 5 5 11 11 9 7 6 2 -2 -6 -9 -9 -10 -9 -6 -2 2 7 7 10 10 9 8 5 -1 -5 -9 -9 -9 -10 -7 -4 0 4 6 8 9 11 8 5 3 -3 -4 -7 -10 -11 -8 -7 -4 1 5 7 10 10 9 8 5 0 -2 -9 -9 -9 -9 -8 -5 -1 2 6 6 10 9 9 7 3 -2 -5 -8 -9 -10 -10 -5 -3 -2 5 6 9 9 9 8 4 -1 -3 -6 -7 -10 -11 -8 -5 -3 1 6 8 10 9 8 6 2 -2 -4 -7 -9 -9 -10 -8 -3 0 4 6 9 9 8 7 3 1 -2 -7 -9 -11 -9 -6 -6 -2 4 6 8 8 10 9 7 3 -2 -6 -10 -11 -9 -9 -8 -2 -1 5 7 10 11 9 8 4 0 -4 -8 -10 -9 -9 -6 -2 0 3 5 8 12 10 8 6 0 -3 -7 -10 -9 -9 -9 -6 -4 2 6 9 11 10 9 6 3 0 -4 -7 -8 -9 -9 -7 -4 -1 3 7 8 10 11 7 6 1 -1 -6 -10 -9 -10 -10 -5 -1 1 5 9 11 11 10 7 0 -2 -5 -11 -9 -9 -9 -7 -4 1 5 8 8 10 9 8 4 -2 -6 -7 -10 -10 -8 -7 -6 -1 4 6 10 10 10 7 4 -2 -3 -6 -10 -11 -10 -8 -6 -1 1 7 7 9 11 7 4 2 -3 -7 -9 -11 -11 -9 -4 -3 3 4 9 8 9 9 6 1 -2 -5 -7 -11 -10 -9 -8 -3 0 5 7 9 8 9 6 3 -1 -5 -7 -9 -9 -10 -5 -3 -1 4 5 9 11 11 7 2 0 -2 -6 -8 -9 -8 -7 -5 0 6 6 7 12 10 7 4 0 -2 -6 -9 -10 -10 -7 -5 0 2 5 8 9 10 9 7 1 -1 -6 -7 -10 -11 -8 -5 -3 2 6 9 8 9 9 6 2 -3 -4 -8 -11 -8 -7 -5 -2 2 4 8 10 11 9 5 2 -2 -5 -9 -11 -11 -8 -6 -2 -1 4 9 8 9 7 8 3 -1 -4 -8 -9 -9 -8 -6 -2 2 6 6 10 10 9 6 3 0 -4 -7 -11 -11 -10 -8 -4 0 2 5 9 9 11 8 3 -1 -5 -8 -10 -10 -10 -6 -3 2 3 8 9 8 9 5 3 2 -3 -6 -8 -12 -9 -7 -3 -1 2 9 11 10 9 7 2 1 -4 -8 -10 -10 -9 -7 -2 1 4 7 11 11 10 5 3 0 -4 -6 -10 -9 -8 -9 -4 0 4 7 11 10 10 5 1 -1 -4 -8 -9 -9 -9 -7 -4 2 6 8 9 9 9 7 2 0 -6 -8 -8 -8 -9 -5 0 2 3 8 12 9 10 4 4 -2 -4 -7 -12 -11 -8 -7 -2 1 7 8 9 10 10 6 2 -1 -6 -9 -9 -10 -10 -5 -1 2 5 8 10 10 7 4 2 -2 -5 -10 -9 -8 -7 -5 0 1 6 11 8 8 9 4 0 -4 -5 -10 -10 -11 -7 -4 0 5 7 8 9 9 9 3 0 -4 -6 -10 -10 -8 -7 -4 1 5 9 8 11 9 6 3 -2 -5 -7 -12 -11 -8 -7 -2 0 5 5 9 11 10 8 2 -2 -6 -10 -8 -9 -9 -4 -3 3 5 7 10 9 9 4 2 -3 -6 -9 -9 -9 -8 -5 1 2 6 10 10 8 7 4 -1 -3 -8 -9 -11 -8 -7 -3 0 5 7 10 10 7 7 2 0 -4 -8 -12 -12 -10 -7 -4 3 6 8 9 10 8 5 2 -1 -7 -8 -9 -11 -8 -5 -2 4 6 10 10 9 8 4 -1 -2 -6 -8 -12 -8 -6 -4 -2 4 7 9 10 8 6 3 1 -5 -5 -11 -10 -7 -8 -2 2 5 8 11 9 9 6 3 -4 -7 -10 -10 -9 -7 -5 1 3 7 8 11 9 8 5 2 -4 -8 -8 -10 -10 -8 -2 -1 4 9 9 10 9 7 4 -1 -6 -9 -10 -10 -8 -4 -1 2 6 9 9 11 8 5 -1 -6 -7 -8 -10 -9 -7 -3 0 6 7 9 11 10 7 3 -1 -5 -7 -10 -12 -7 -6 -3 2 5 8 10 11 8 5 0 -2 -8 -8 -11 -10 -8 -5 0 3 7 11 9 9 6 2 -1 -5 -7 -10 -10 -9 -4 -3 2 7 9 9 9 6 4 1 -5 -6 -9 -10 -10 -7 -4 1 4 8 8 9 11 7 4 -2 -4 -7 -9 -10 -7 -5 -3 5 6 10 9 9 8 5 0 -3 -8 -11 -9 -10 -6 -2 1 6 8 10 10 9 6 1 -2 -6 -6 -9 -10 -7 -7 -1 5 7 10 10 10 7 2 -1 -2 -8 -8 -8 -9 -5 -2 1 6 9 9 9 7 5 1 -4 -8 -8 -9 -10 -7 -5 -3 6 8 8 11 10 8 3 -1 -4 -8 -10 -11 -9 -5 -1 1 7 10 9 9 9 3 1 -3 -7 -9 -9 -9 -6 -4 2 4 10 12 11 6 6 2 -4 -8 -8 -11 -10 -7 -3 -3 5 7 9 11 9 4 3 -2 -6 -9 -11 -9 -7 -6 -2 1 6 8 10 11 8 5 -1 -3 -8 -10 -9 -9 -3 -2 2 6 7 11 11 8 4 2 -4 -6 -10 -10 -10 -6 -3 3 4 8 8 9 9 4 2 -3 -6 -8 -10 -9 -8 -4 0 4 8 11 9 9 4 4 -3 -6 -9 -9 -10 -8 -5 -1 3 6 9 9 10 8 4 0 -5 -7 -11 -12 -10 -4 -2 4 5 10 12 10 8 5 0 -2 -8 -10 -10 -10 -4 -2 1 7 10 9 11 9 4 0 -3 -6 -8 -8 -10 -8 -5 2 6 9 10 10 9 6 2 -4 -8 -9 -10 -8 -8 -6 -2 4 9 9 9 9 7 3 -1 -5 -9 -10 -9 -6 -6 -1 4 7 9 10 8 7 4 -2 -5 -7 -11 -10 -9 -3 1 3 9 10 8 9 7 3 -1 -6 -7 -10 -8 -8 -7 1 4 5 9 9 10 6 4 -2 -4 -9 -11 -9 -8 -5 -3 2 6 11 10 8 4 5 -1 -6 -7 -9 -8 -8 -6 0 2 6 8 9 8 5 2 0 -5 -8 -9 -9 -8 -3 -1 3 6 10 11 6 8 2 0 -5 -9 -11 -10 -6 -7 -2 2 6 10 12 9 7 3 1 -5 -7 -10 -9 -8 -6 1 1 7 9 9 11 7 3 -2 -4 -8 -10 -10 -7 -5 -1 2 6 10 9 10 7 4 -1 -5 -8 -10 -9 -6 -4 -2 5 7 8 10 9 7 3 -1 -4 -7 -10 -8 -7 -4 0 4 8 8 10 8 7 3 -1 -6 -9 -9 -10 -8 -4 0 4 6 8 11 8 6 1 -1 -5 -9 -12 -8 -8 -5 0 3 8 9 9 9 5 0 -2 -7 -10 -12 -10 -8 -4 0 6 9 10 10 8 4 2 -2 -7 -10 -11 -10 -6 -4 3 7 8 10 9 9 5 -1 -5 -7 -10 -10 -9 -5 -2 3 7 10 10 10 10 4 -1 -4 -9 -10 -10 -9 -4 -3 2 7 9 11 11 6 2 -1 -6 -9 -9 -8 -6 -5 -3 5 7 9 11 9 6 2 -1 -5 -9 -10 -8 -8 -4 -1 4 8 10 11 9 3 1 -3 -8 -8 -10 -10 -6 -2 2 5 8 12 8 8 5 2 -3 -7 -10 -9 -9 -6 -2 3 6 9 11 9 7 4 0 -4 -8 -11 -10 -9 -4 0 3 6 8 10 10 7 2 -1 -8 -7 -8 -9 -7 -4 1 3 7 10 8 9 6 1 -3 -5 -10 -10 -8 -6 -2 2 6 8 11 9 8 5 -1 -6 -9 -10 -9 -8 -3 0 1 6 9 12 10 7 2 1 -7 -8 -11 -10 -7 -5 1 5 8 10 11 9 4 2 -2 -7 -10 -9 -8 -6 -1 3 7 8 11 8 7 6 -1 -5 -8 -9 -9 -7 -5 -1 4 8 9 11 7 7 1 -2 -7 -7 -8 -9 -7 -6 -1 5 9 10 9 7 5 3 -3 -7 -9 -10 -8 -7 0 3 7 8 11 10 6 4 -2 -7 -7 -11 -10 -9 -4 -1 4 8 11 10 9 6 2 -2 -6 -10 -11 -9 -7 -3 1 5 10 11 8 7 4 -1 -4 -8 -10 -11 -7 -5 0 3 9 6 9 7 4 1 -3 -7 -9 -9 -9 -7 -3 2 6 8 12 10 8 1 0 -5 -6 -9 -10 -7 -5 -2 5 6 9 9 8 5 3 -3 -6 -11 -11 -10 -6 -2 -1 5 10 10 11 9 4 -2 -5 -6 -11 -11 -9 -4 -1 2 7 10 11 10 6 2 -4 -7 -10 -10 -9 -6 -4 2 7 10 8 7 6 4 0 -4 -8 -10 -10 -8 -5 3 4 8 10 11 8 6 3 -4 -7 -10 -10 -10 -6 -1 3 7 9 10 8 7 3 -1 -5 -9 -9 -10 -9 -6 1 3 9 11 10 9 5 0 -4 -9 -9 -9 -8 -4 -1 1 8 9 9 8 6 2 -3 -6 -9 -9 -10 -6 -4 2 5 10 10 11 7 3 -1 -6 -8 -9 -11 -8 -4 1 6 7 9 10 8 3 2 -3 -7 -9 -10 -9 -5 -2 3 5 9 10 8 6 2 -2 -7 -10 -10 -10 -7 -4 1 6 6 9 9 7 3 -1 -5 -9 -10 -10 -8 -4 1 4 7 10 8 8 4 2 -4 -8 -8 -10 -9 -5 -3 3 7 8 11 9 5 0 -1 -5 -9 -10 -11 -6 -2 1 5 8 9 8 8 4 -1 -5 -7 -10 -12 -7 -4 -1 5 7 9 12 7 4 1 -4 -8 -9 -10 -9 -5 0 4 8 8 10 9 5 2 -3 -6 -12 -10 -8 -5 -2 3 6 10 11 8 7 3 -4 -7 -9 -11 -9 -6 -3 2 6 8 11 8 7 2 -2 -5 -9 -13 -11 -7 -4 0 5 9 10 9 7 5 0 -4 -8 -10 -10 -9 -5 -1 6 8 10 10 6 5 -1 -3 -8 -11 -8 -9 -5 -1 2 8 8 10 7 7 1 -2 -8 -9 -9 -8 -6 0 3 7 10 7 8 6 1 -3 -8 -10 -9 -9 -7 -2 4 6 7 10 9 6 1 -3 -7 -9 -8 -8 -5 -2 3 7 9 10 9 8 2 -2 -6 -9 -11 -10 -8 -4 1 9 7 12 8 7 3 -1 -6 -10 -10 -10 -9 -3 1 4 7 11 9 7 3 -2 -5 -8 -8 -10 -7 -4 2 3 7 10 12 10 6 -1 -6 -8 -9 -10 -6 -2 -1 4 8 10 10 8 4 2 -5 -9 -9 -9 -9 -5 -1 2 7 10 8 7 4 -1 -4 -8 -9 -9 -8 -3 0 5 8 9 9 9 4 0 -3 -7 -10 -8 -8 -2 1 5 8 11 8 9 5 2 -3 -8 -9 -11 -7 -5 -1 6 10 10 10 10 3 1 -5 -7 -10 -8 -7 -4 1 5 9 9 11 8 5 -2 -2 -8 -9 -11 -8 -4 0 3 8 9 11 7 5 -1 -6 -8 -9 -9 -8 -4 -1 6 6 9 8 8 2 0 -6 -10 -10 -9 -8 -2 0 4 8 11 9 9 5 0 -4 -7 -9 -12 -7 -4 0 3 9 9 9 6 4 -2 -5 -9 -10 -10 -7 -6 -1 6 9 10 10 6 4 -1 -5 -9 -11 -10 -6 -3 3 6 8 11 8 5 3 -3 -8 -10 -10 -8 -5 -2 2 6 11 10 9 7 3 -3 -5 -10 -10 -8 -5 -1 3 7 7 9 9 4 0 -1 -7 -9 -10 -7 -5 -2 4 9 8 10 8 5 1 -4 -9 -10 -10 -8 -4 -1 4 8 10 10 6 3 0 -4 -8 -10 -8 -7 -4 1 6 9 10 10 8 3 0 -3 -10 -11 -10 -7 -3 1 6 10 11 7 7 3 -1 -6 -9 -10 -10 -6 -1 2 6 10 11 8 5 2 -2 -6 -11 -9 -9 -5 0 4 7 10 11 7 3 0 -4 -8 -10 -10 -9 -4 0 5 8 11 12 7 5 0 -4 -7 -10 -10 -6 -3 3 6 9 10 10 5 4 -1 -6 -9 -9 -10 -6 -5 4 6 9 10 8 7 1 -3 -6 -11 -9 -9 -5 -1 5 7 9 11 9 6 -1 -5 -7 -9 -10 -8 -4 -2 3 7 11 9 5 3 -1 -6 -10 -11 -9 -7 -2 3 5 7 9 9 7 2 -2 -6 -8 -9 -9 -6 -2 2 6 10 10 7 6 0 -5 -9 -11 -10 -8 -5 0 4 7 11 9 6 6 -1 -5 -6 -11 -8 -7 -3 1 6 10 10 9 7 3 -2 -7 -10 -10 -9 -4 -2 4 7 10 9 8 4 0 -4 -9 -8 -8 -7 -4 0 3 9 9 9 7 3 0 -6 -9 -9 -10 -8 -3 2 5 10 11 8 6 2 -3 -8 -9 -10 -7 -5 -1 4 8 9 10 9 4 0 -6 -9 -10 -10 -6 -3 1 5 8 10 11 5 3 -3 -5 -8 -11 -8 -7 -1 3 6 9 10 11 6 1 -4 -10 -11 -12 -9 -3 2 5 8 11 12 7 4 0 -7 -9 -11 -9 -6 -3 3 7 9 11 9 6 3 -5 -7 -11 -9 -6 -5 2 5 9 8 8 7 3 -1 -5 -9 -10 -10 -7 -2 5 6 9 11 9 6 1 -2 -8 -8 -8 -8 -5 0 5 6 11 9 6 4 -1 -7 -8 -11 -10 -8 0 3 5 10 9 8 5 -1 -4 -8 -8 -11 -9 -5 0 6 11 10 10 6 2 -3 -5 -8 -10 -10 -5 -2 2 5 8 11 8 5 1 -3 -6 -10 -8 -8 -5 1 3 7 9 10 6 1 -2 -7 -10 -11 -9 -5 -1 3 6 8 12 9 3 0 -4 -8 -10 -10 -6 -3 3 6 9 10 10 4 3 -3 -7 -10 -12 -9 -4 -1 5 7 8 10 7 3 0 -7 -9 -10 -8 -6 -2 3 7 9 10 9 7 0 -4 -9 -8 -8 -7 -3 1 4 10 8 8 8 3 -2 -7 -10 -11 -7 -5 1 4 8 9 9 8 3 1 -4 -10 -9 -9 -7 -3 3 6 10 10 8 4 3 -2 -7 -9 -9 -6 -3 0 6 8 10 8 5 2 -3 -6 -8 -10 -10 -6 -3 4 8 12 9 8 4 2 -5 -8 -11 -10 -5 -1 3 6 8 10 8 8 1 -4 -7 -9 -11 -9 -5 2 4 8 11 11 7 3 -3 -7 -9 -10 -8 -7 -2 5 9 10 8 8 3 -1 -6 -8 -9 -9 -7 -1 2 5 10 12 7 5 0 -5 -7 -9 -9 -7 -4 1 5 9 11 9 7 1 -1 -8 -10 -10 -7 -4 -1 5 9 9 7 7 2 -1 -4 -8 -10 -8 -6 -2 3 7 10 9 7 4 -1 -5 -8 -11 -9 -7 -2 4 7 10 12 8 3 0 -5 -8 -11 -9 -7 -5 3 5 8 9 10 9 -1 -4 -6 -10 -10 -8 -4 1 4 8 9 9 9 3 -3 -5 -9 -10 -9 -5 -1 4 8 9 8 7 2 -2 -6 -9 -9 -9 -5 -1 4 7 10 9 8 5 0 -4 -8 -11 -10 -8 -2 3 8 10 10 7 5 2 -5 -6 -9 -10 -6 -2 3 5 10 11 7 6 2 -4 -9 -10 -9 -7 -3 1 5 9 9 9 8 1 -4 -7 -9 -10 -7 -5 0 5 9 9 8 6 0 -3 -9 -10 -8 -10 -3 0 4 8 12 9 7 2 -3 -6 -9 -10 -9 -5 0 4 8 9 8 7 1 -1 -7 -10 -9 -9 -5 -2 4 8 10 9 6 4 -2 -6 -9 -10 -9 -6 -1 4 9 9 11 8 4 -2 -5 -8 -12 -11 -4 -2 3 6 10 10 7 5 -1 -5 -9 -10 -9 -7 0 4 8 9 9 8 4 0 -4 -9 -10 -11 -5 -2 3 6 10 10 7 5 1 -4 -9 -7 -10 -6 -3 3 7 9 10 7 4 -2 -6 -11 -11 -10 -6 -1 2 6 10 9 8 3 -4 -3 -8 -8 -9 -8 -2 2 7 10 10 7 4 0 -4 -9 -8 -9 -6 -3 3 8 9 10 8 4 -1 -5 -8 -8 -9 -7 -1 4 8 9 7 8 4 -2 -5 -10 -10 -8 -7 -4 4 7 10 8 6 4 -1 -5 -9 -10 -9 -6 -2 4 8 8 10 7 4 1 -6 -9 -10 -11 -4 -1 3 8 12 9 9 5 -2 -5 -10 -10 -9 -5 -1 5 9 11 10 7 3 -2 -6 -10 -10 -8 -4 0 3 9 12 10 7 3 -2 -8 -8 -9 -8 -4 0 3 10 10 9 7 1 -3 -6 -10 -12 -8 -3 -1 7 9 10 10 7 2 -3 -7 -11 -8 -9 -4 0 6 9 11 9 5 3 -5 -8 -10 -9 -7 -2 1 6 10 10 9 4 1 -4 -6 -11 -11 -5 -1 2 5 9 10 9 6 1 -4 -9 -9 -8 -6 -2 4 7 10 10 9 5 0 -5 -9 -12 -9 -5 -2 4 7 10 7 8 4 -2 -5 -10 -10 -9 -5 0 5 7 9 8 6 0 -2 -5 -10 -10 -8 -4 1 5 8 10 9 5 2 -2 -9 -10 -10 -8 -5 3 6 9 11 7 6 0 -3 -8 -9 -9 -7 -1 2 7 8 10 10 5 -2 -4 -9 -10 -9 -5 -2 5 7 9 9 6 4 -1 -5 -9 -10 -7 -3 -1 3 8 10 10 8 2 -2 -7 -10 -12 -8 -4 2 6 9 10 8 4 0 -4 -8 -10 -10 -6 -4 2 6 9 10 9 2 -1 -6 -10 -10 -9 -7 -2 3 9 11 11 6 4 -1 -6 -9 -10 -9 -5 -1 7 9 9 9 7 4 -1 -8 -11 -10 -7 -4 1 8 8 11 8 4 2 -6 -8 -10 -10 -7 -2 5 8 9 8 8 4 2 -7 -10 -12 -10 -4 -1 4 8 10 9 8 3 -3 -6 -9 -10 -8 -4 0 4 10 11 6 5 0 -5 -8 -9 -9 -6 -1 3 8 10 9 8 3 0 -5 -10 -9 -10 -6 -1 5 9 10 7 7 3 -5 -8 -10 -10 -8 -3 1 5 7 8 8 6 -1 -4 -9 -9 -8 -6 -3 4 7 10 10 8 5 -3 -5 -9 -9 -9 -4 1 6 8 11 9 5 1 -5 -6 -9 -11 -7 -3 2 6 9 11 8 4 0 -6 -9 -9 -9 -3 -3 3 9 10 9 8 2 -3 -5 -9 -10 -8 -4 0 5 7 11 9 5 -1 -6 -8 -10 -9 -7 -3 4 7 11 10 6 3 -2 -5 -9 -10 -7 -4 1 3 8 12 10 7 3 -3 -10 -9 -10 -8 -2 2 8 10 9 7 6 -1 -5 -9 -11 -9 -5 -2 4 7 10 9 5 1 -3 -8 -11 -9 -7 -3 1 7 9 10 9 6 1 -6 -9 -11 -10 -7 -1 4 7 10 10 6 1 -2 -7 -9 -11 -7 -2 1 5 9 11 9 6 -1 -7 -10 -10 -8 -7 -1 4 8 9 9 6 2 -3 -7 -9 -9 -8 0 3 5 10 9 7 6 -3 -6 -8 -12 -8 -6 -1 6 8 11 11 6 1 -2 -7 -8 -7 -8 -3 2 5 8 8 8 4 1 -3 -9 -10 -8 -5 0 6 9 9 7 6 3 -2 -8 -10 -9 -8 -4 2 9 11 10 9 3 -2 -5 -9 -11 -7 -7 0 6 10 13 9 5 1 -4 -9 -10 -10 -6 -2 3 7 9 11 7 4 -1 -7 -8 -10 -8 -5 2 7 9 8 8 5 1 -7 -8 -10 -11 -5 -3 4 9 9 8 6 2 -2 -7 -10 -9 -8 -3 0 8 8 9 10 5 -2 -5 -6 -10 -9 -5 2 4 8 13 7 5 -1 -5 -8 -9 -11 -6 -3 4 7 10 8 5 3 0 -8 -10 -10 -8 -3 2 7 7 8 11 6 -2 -6 -8 -11 -9 -7 -2 6 8 10 10 5 2 -4 -7 -11 -10 -6 -2 2 5 10 10 7 2 -2 -6 -9 -9 -8 -5 1 6 9 10 11 4 0 -5 -9 -10 -8 -6 0 5 8 12 8 7 2 -3 -8 -11 -9 -8 -1 4 7 10 10 7 3 -3 -7 -9 -10 -8 -5 2 6 7 10 7 4 1 -6 -9 -11 -9 -4 0 5 9 11 11 4 -1 -5 -9 -9 -9 -7 -2 2 8 10 9 5 2 -4 -8 -9 -11 -7 -4 4 6 9 11 9 3 -3 -7 -9 -11 -9 -4 0 6 9 9 8 6 -2 -5 -7 -11 -10 -5 -1 3 9 10 10 7 0 -3 -7 -10 -10 -6 -2 2 7 10 11 8 4 -3 -6 -11 -10 -7 -3 1 7 11 10 7 5 -2 -6 -9 -10 -9 -5 1 7 7 11 10 3 0 -6 -10 -9 -8 -4 1 6 8 11 9 5 1 -5 -8 -9 -8 -6 -2 4 10 10 10 5 2 -3 -8 -10 -10 -6 -2 1 8 12 8 6 2 -3 -8 -9 -8 -6 -3 2 7 10 10 7 3 0 -5 -9 -9 -9 -4 1 5 8 10 8 3 -1 -5 -9 -9 -7 -6 1 5 8 11 10 3 -1 -4 -8 -9 -8 -6 -1 4 9 11 7 4 1 -5 -8 -11 -10 -7 -1 4 7 10 9 7 2 -3 -8 -10 -10 -7 -2 2 8 11 10 5 4 -3 -7 -10 -8 -8 -3 2 8 10 11 8 3 -2 -6 -9 -10 -5 -3 -1 7 10 9 8 4 -2 -6 -11 -9 -10 -5 2 4 10 11 9 2 -1 -7 -8 -9 -10 -5 -1 7 10 9 8 1 0 -5 -10 -10 -9 -6 0 5 10 10 8 5 0 -5 -8 -9 -8 -4 0 5 7 9 11 3 0 -5 -9 -11 -8 -6 0 5 8 10 9 6 1 -5 -8 -12 -9 -6 -1 3 10 9 11 4 0 -4 -6 -10 -9 -6 -3 3 11 9 9 6 2 -4 -8 -9 -7 -6 -2 2 8 11 10 6 2 -4 -8 -9 -9 -6 -2 4 7 10 9 5 4 -4 -7 -11 -9 -5 -3 4 9 9 10 6 1 -4 -8 -10 -10 -6 -2 4 9 10 9 5 1 -6 -9 -10 -9 -5 -1 2 8 10 8 6 0 -5 -8 -9 -9 -6 -2 4 8 9 9 7 2 -5 -8 -10 -9 -5 -2 4 8 10 10 6 1 -3 -11 -12 -10 -6 -1 4 7 9 9 5 1 -3 -8 -9 -8 -6 -3 3 7 10 9 6 2 -5 -8 -10 -9 -6 -2 4 9 8 9 6 1 -4 -9 -9 -8 -5 -1 5 9 10 8 6 -1 -4 -10 -10 -9 -5 1 5 9 9 7 5 -1 -4 -8 -11 -10 -5 1 5 10 10 8 5 -1 -5 -9 -11 -8 -4 1 6 11 9 7 3 0 -7 -10 -12 -7 -4 0 7 9 9 8 4 -1 -6 -11 -8 -6 -3 0 8 9 11 7 2 -3 -9 -11 -8 -5 -2 2 7 10 10 5 2 -3 -7 -11 -9 -7 0 5 7 9 9 7 3 -4 -7 -10 -9 -6 -3 4 7 10 10 4 0 -5 -7 -9 -9 -6 0 3 7 11 8 4 0 -4 -8 -10 -11 -5 1 5 8 10 10 4 -2 -6 -8 -8 -9 -4 0 5 8 9 8 6 -1 -6 -9 -11 -6 -2 3 6 10 8 8 4 -2 -7 -11 -10 -6 -3 3 9 8 7 6 2 -3 -6 -10 -9 -6 -2 3 9 11 7 5 0 -5 -10 -7 -9 -6 1 4 8 12 8 4 1 -6 -8 -11 -10 -3 2 6 9 10 9 3 -2 -6 -9 -10 -9 -4 1 6 9 10 7 2 -2 -6 -11 -9 -6 -3 3 6 12 8 8 2 -3 -7 -10 -8 -7 0 4 8 11 9 5 0 -3 -9 -11 -9 -4 0 4 8 9 10 3 0 -4 -9 -9 -8 -4 1 5 11 10 9 4 -3 -6 -10 -11 -7 -2 4 7 9 10 7 1 -3 -6 -11 -8 -4 1 3 7 10 10 5 1 -5 -9 -9 -9 -7 0 6 11 10 8 6 -1 -7 -8 -11 -8 -1 1 8 8 10 8 4 -3 -7 -10 -8 -8 -1 3 5 9 9 7 2 -5 -7 -10 -8 -6 -2 6 7 10 7 6 1 -6 -10 -10 -9 -3 0 5 10 10 8 4 -2 -7 -11 -10 -7 -1 3 6 10 10 7 2 -3 -9 -8 -8 -7 -1 3 7 9 8 4 0 -5 -10 -9 -7 -4 2 5 9 9 7 4 -3 -7 -12 -8 -9 -1 3 8 9 10 6 1 -5 -10 -9 -8 -6 0 5 6 10 7 6 -2 -7 -9 -8 -7 -2 0 7 9 10 6 3 -3 -6 -9 -10 -6 -4 3 6 10 9 6 0 -3 -8 -10 -9 -3 0 6 9 11 9 3 0 -7 -9 -9 -6 -3 2 8 9 10 6 3 -2 -6 -9 -8 -7 -1 5 8 11 9 4 0 -5 -9 -10 -6 -5 1 5 12 11 7 3 -2 -7 -9 -11 -7 -1 2 8 8 9 7 0 -3 -7 -9 -6 -5 0 6 7 10 7 3 -1 -6 -8 -10 -8 -3 2 8 10 10 7 2 -5 -7 -9 -10 -5 -1 4 8 10 9 2 -2 -5 -9 -11 -7 -3 1 9 10 10 8 2 -3 -8 -11 -10 -5 1 3 10 11 9 6 -2 -5 -9 -10 -6 -4 -1 5 11 10 6 3 -3 -8 -10 -11 -7 -2 5 8 9 11 7 0 -4 -9 -11 -7 -4 1 5 10 11 7 3 0 -7 -10 -10 -6 -1 3 9 9 10 4 0 -6 -8 -10 -9 -5 1 7 10 11 8 4 -4 -9 -11 -11 -8 -3 3 6 11 8 6 0 -5 -11 -9 -6 -3 1 6 12 11 8 3 -4 -7 -11 -9 -6 -2 3 10 10 8 6 -1 -5 -9 -9 -7 -4 2 6 7 11 7 2 -2 -6 -11 -8 -5 -2 4 9 10 8 5 -1 -5 -8 -10 -7 -3 3 8 10 10 7 1 -3 -9 -11 -11 -6 -1 5 10 11 8 4 0 -7 -11 -10 -6 -4 3 6 9 9 4 0 -5 -9 -11 -7 -5 1 6 11 10 6 2 -3 -7 -8 -11 -7 -1 3 9 10 10 6 -1 -7 -8 -11 -8 -5 2 6 9 10 7 2 -2 -9 -11 -9 -7 -2 4 8 11 9 4 -1 -6 -11 -9 -8 -5 2 9 10 9 5 0 -4 -8 -10 -9 -5 1 6 8 9 8 5 -1 -7 -11 -8 -6 -2 5 9 9 9 6 0 -6 -7 -11 -9 -5 1 6 9 10 6 2 -5 -9 -10 -9 -4 1 2 11 10 8 3 0 -7 -10 -11 -8 -4 2 7 10 10 7 1 -5 -7 -10 -9 -3 1 8 11 9 8 3 -2 -7 -10 -10 -5 0 3 9 9 10 1 0 -6 -8 -9 -8 -1 2 9 9 7 5 -1 -5 -8 -11 -7 -4 1 7 11 10 6 3 -3 -9 -10 -9 -4 -2 5 11 12 7 5 -2 -6 -9 -9 -6 -1 4 8 9 9 7 0 -6 -10 -11 -8 -5 2 7 11 10 5 2 -4 -8 -10 -9 -3 1 6 8 11 9 3 -3 -8 -10 -9 -7 -2 6 8 10 9 4 0 -6 -11 -9 -8 -4 3 8 10 10 5 -1 -4 -8 -9 -9 -4 3 5 8 9 9 5 -4 -6 -10 -9 -6 0 3 9 10 6 4 -3 -7 -11 -9 -8 -2 4 9 9 8 6 1 -6 -9 -10 -8 -2 4 7 9 10 6 2 -7 -9 -11 -8 -4 1 7 8 9 7 3 -5 -7 -11 -9 -4 1 6 9 9 9 3 -2 -8 -8 -11 -7 -2 6 9 9 10 4 -1 -6 -10 -10 -8 -4 5 7 9 10 6 2 -5 -8 -9 -7 -5 0 7 9 10 6 0 -4 -10 -10 -10 -4 4 5 11 9 8 1 -2 -9 -11 -8 -5 1 5 9 10 8 3 -2 -7 -11 -9 -7 -1 3 8 10 10 5 0 -5 -10 -8 -6 -2 4 7 12 9 5 0 -6 -9 -10 -7 -4 3 8 10 10 6 0 -4 -10 -11 -7 -4 1 6 10 10 6 2 -3 -8 -9 -9 -3 0 7 9 10 8 3 -5 -7 -9 -10 -5 0 6 11 9 7 2 -3 -7 -12 -9 -7 -1 5 8 10 7 3 -3 -6 -11 -11 -6 -3 5 9 10 9 3 0 -5 -10 -11 -8 -4 4 8 12 8 4 -2 -7 -7 -10 -8 -4 3 6 10 10 6 -1 -6 -9 -10 -8 -3 3 7 9 9 6 2 -5 -10 -8 -9 -2 2 6 9 9 8 1 -5 -10 -10 -8 -5 0 5 10 10 7 1 -4 -9 -10 -10 -4 1 5 9 9 8 2 -4 -9 -9 -10 -5 1 5 9 11 10 3 -4 -8 -9 -8 -6 1 7 9 10 8 4 -4 -8 -10 -9 -6 -1 4 8 10 7 4 -1 -6 -7 -9 -6 -3 4 9 10 7 2 -1 -7 -11 -10 -6 -1 5 8 11 9 4 -1 -7 -9 -9 -4 0 3 8 9 7 5 -2 -8 -10 -11 -8 -3 3 9 8 8 4 -2 -7 -11 -11 -8 0 5 10 9 8 4 -1 -7 -9 -10 -8 0 4 9 11 10 4 -1 -7 -10 -11 -8 -2 3 7 9 9 7 -1 -6 -10 -9 -6 -2 3 9 11 8 3 -1 -6 -10 -8 -6 -2 5 9 10 9 6 -2 -7 -9 -9 -7 -2 3 9 10 8 6 -1 -5 -9 -11 -5 -1 3 9 9 9 5 -2 -5 -9 -7 -5 -1 3 7 10 9 3 -2 -6 -8 -11 -7 -2 3 7 11 9 4 -3 -6 -11 -10 -6 -2 5 7 11 11 3 -4 -8 -8 -9 -6 1 5 8 12 10 5 -1 -7 -12 -9 -6 0 5 9 8 6 4 -2 -8 -10 -11 -4 1 7 8 10 8 2 -3 -10 -10 -10 -5 2 6 10 10 7 1 -3 -8 -11 -8 -5 2 7 8 9 7 2 -4 -7 -10 -7 -4 2 7 9 10 4 2 -6 -8 -9 -8 -4 1 6 10 9 6 -1 -4 -10 -10 -10 -3 3 8 9 7 5 1 -6 -9 -9 -8 -2 3 8 11 9 6 0 -6 -8 -7 -6 -3 4 8 7 7 5 0 -6 -11 -9 -7 -1 3 9 11 9 3 -1 -7 -10 -8 -4 -2 6 11 10 8 3 -2 -8 -10 -9 -6 -1 5 10 10 7 2 -4 -10 -9 -7 -5 1 5 8 9 7 3 -3 -7 -8 -9 -3 1 6 9 8 7 2 -4 -11 -10 -9 -4 4 7 10 9 5 0 -6 -10 -10 -6 -2 4 8 12 9 5 -1 -7 -9 -10 -8 -2 5 8 11 9 3 -1 -10 -11 -10 -6 -1 5 9 10 7 2 -3 -7 -12 -8 -5 2 5 8 8 5 1 -4 -9 -10 -7 -4 1 7 11 10 4 2 -4 -8 -11 -9 -2 2 9 10 9 5 0 -5 -10 -10 -5 -1 4 9 8 7 2 -4 -7 -8 -10 -6 -2 5 10 11 8 2 -1 -8 -11 -10 -3 1 7 9 9 5 2 -4 -8 -9 -8 -3 2 7 9 9 5 -1 -5 -10 -9 -9 -2 4 8 11 8 6 -1 -7 -8 -10 -8 -2 6 9 10 6 2 0 -10 -12 -11 -6 0 6 10 9 6 1 -5 -8 -11 -7 -2 3 7 9 9 4 0 -6 -8 -10 -5 -4 4 7 10 9 4 -4 -5 -11 -10 -4 -2 4 11 11 7 4 -3 -9 -11 -11 -4 1 6 7 11 5 1 -4 -10 -11 -8 -3 3 9 11 9 5 1 -4 -10 -10 -7 -2 4 7 11 8 4 -2 -7 -10 -10 -4 -1 4 9 11 7 2 -4 -7 -10 -9 -3 2 6 9 8 7 1 -5 -11 -10 -6 -4 4 8 10 9 5 0 -7 -10 -9 -6 1 6 10 9 7 3 -4 -9 -11 -11 -2 1 6 9 9 6 1 -5 -10 -11 -8 -2 3 7 10 7 5 -2 -7 -7 -10 -5 0 3 8 10 8 2 -3 -9 -9 -9 -5 0 8 10 11 5 1 -3 -9 -10 -8 -2 3 9 10 9 4 -2 -7 -10 -10 -6 -1 4 9 10 9 2 -4 -6 -10 -7 -4 1 6 9 9 6 0 -8 -11 -11 -6 -2 4 8 11 8 3 -4 -7 -9 -7 -5 -1 8 9 10 8 0 -3 -8 -9 -6 -3 3 9 9 7 4 0 -4 -11 -11 -5 0 4 9 10 7 3 -5 -9 -10 -10 -4 1 8 9 9 6 -1 -6 -9 -9 -9 -2 2 7 12 8 4 -3 -8 -8 -9 -5 -1 4 10 10 7 2 -4 -9 -10 -10 -3 3 8 11 9 5 -1 -6 -8 -9 -3 0 4 8 9 8 2 -4 -8 -12 -10 -4 2 5 10 11 5 2 -6 -8 -11 -7 -1 4 9 9 9 3 -3 -7 -11 -13 -3 -1 8 10 9 6 1 -5 -10 -9 -7 -2 3 7 10 7 5 -2 -6 -9 -9 -6 0 5 10 8 5 1 -5 -8 -9 -7 -3 5 10 10 11 6 -2 -7 -11 -11 -6 -1 7 8 10 7 3 -5 -8 -8 -8 -4 2 7 10 10 5 -1 -6 -8 -11 -8 -1 5 8 11 9 1 -4 -9 -10 -9 -3 2 8 10 8 5 -1 -8 -12 -9 -5 -1 5 9 10 8 3 -4 -7 -8 -9 -5 3 6 10 8 5 -1 -6 -10 -9 -7 -1 5 11 11 8 4 -3 -7 -10 -7 -4 1 8 9 8 5 0 -7 -8 -9 -5 -1 6 9 8 8 2 -4 -7 -10 -7 -5 3 7 10 9 5 -1 -6 -10 -9 -7 -1 5 9 10 7 2 -3 -8 -9 -8 -4 2 8 10 6 4 -2 -7 -11 -7 -5 2 4 10 9 7 3 -3 -10 -11 -6 -3 1 10 9 8 5 -1 -7 -10 -9 -5 3 5 10 9 5 1 -4 -10 -10 -5 -2 5 9 10 8 3 -3 -6 -8 -7 -4 3 6 11 9 7 -1 -5 -10 -10 -7 -2 4 9 11 8 2 -4 -7 -8 -8 -4 2 6 10 9 5 -1 -7 -11 -9 -7 -2 6 11 11 8 1 -5 -9 -11 -7 -4 3 8 10 9 3 -1 -5 -10 -7 -6 2 6 9 8 5 -2 -5 -8 -9 -6 -1 6 10 9 8 3 -2 -8 -9 -9 -4 2 8 11 9 3 -1 -8 -11 -10 -8 -1 4 9 10 6 1 -6 -8 -9 -7 -2 2 8 9 7 5 -2 -9 -8 -10 -4 -1 5 11 10 7 -1 -7 -10 -8 -8 -1 5 8 8 7 3 -5 -8 -11 -7 -3 3 8 10 8 6 -1 -7 -10 -10 -5 2 7 9 11 4 0 -6 -8 -8 -9 -1 8 11 11 7 1 -4 -9 -10 -9 -4 3 8 7 11 6 -1 -6 -10 -9 -6 2 6 10 8 5 0 -7 -10 -11 -7 -2 4 9 12 8 2 -2 -7 -10 -9 -7 1 6 8 10 1 -2 -7 -9 -10 -3 1 5 10 10 5 2 -5 -8 -10 -6 -2 5 9 11 7 -1 -3 -9 -9 -10 -3 4 7 9 8 3 -2 -8 -10 -9 -2 0 7 10 10 6 -2 -5 -9 -8 -5 0 5 8 9 7 2 -5 -11 -11 -7 -2 1 9 10 9 2 -3 -8 -11 -8 -3 4 6 10 8 4 -1 -7 -11 -9 -5 0 6 11 10 7 2 -6 -8 -10 -7 0 3 8 10 7 4 -4 -8 -10 -10 -3 3 8 10 9 4 -3 -8 -12 -10 -3 0 7 9 10 6 -3 -6 -9 -7 -5 0 4 10 8 6 1 -5 -11 -11 -7 -2 4 9 11 5 2 -5 -8 -9 -9 -2 3 6 9 9 3 -3 -8 -9 -9 -4 1 8 10 10 5 -2 -7 -10 -11 -6 -1 6 10 9 5 0 -5 -9 -10 -6 -1 6 10 11 6 2 -5 -10 -10 -8 -4 4 8 10 8 3 -1 -8 -9 -8 -4 2 6 10 9 4 -2 -7 -10 -9 -5 0 7 8 10 6 -2 -4 -9 -10 -7 -1 7 9 8 5 1 -5 -9 -10 -9 -1 5 10 9 8 3 -6 -9 -9 -8 -2 4 9 10 7 3 -3 -7 -10 -8 -2 2 8 8 8 4 -2 -7 -11 -10 -3 1 9 11 10 4 0 -5 -10 -10 -5 0 7 10 10 5 -1 -7 -10 -9 -6 -1 5 10 9 7 0 -5 -8 -10 -8 -2 4 9 11 8 0 -6 -8 -11 -7 -2 4 9 10 8 3 -3 -10 -10 -7 -4 2 8 10 8 2 -3 -8 -13 -8 -5 4 8 10 8 5 -1 -6 -10 -8 -6 1 7 11 7 4 0 -7 -11 -10 -2 0 6 11 10 6 1 -3 -10 -10 -6 0 5 9 10 5 1 -5 -8 -10 -5 -1 6 10 11 8 2 -5 -10 -10 -7 1 3 9 9 8 2 -3 -10 -10 -7 -3 2 8 9 8 3 -3 -7 -11 -11 -5 2 10 9 7 4 -3 -7 -11 -8 -4 3 9 10 8 4 -4 -7 -10 -8 -4 3 8 11 8 5 -3 -7 -8 -9 -4 2 6 10 9 5 -1 -7 -10 -8 -5 2 6 11 8 4 -1 -6 -11 -9 -6 -2 8 10 8 5 0 -7 -11 -9 -6 -1 6 8 9 6 -2 -7 -10 -8 -7 1 7 9 8 6 0 -5 -9 -12 -6 1 5 10 9 5 2 -6 -10 -9 -6 0 4 10 9 7 0 -5 -10 -9 -6 1 2 8 12 8 2 -6 -8 -8 -6 -3 3 10 9 7 2 -3 -9 -10 -8 -1 7 8 11 9 1 -4 -8 -11 -7 -2 5 7 11 7 3 -3 -8 -9 -7 -4 5 8 9 8 3 -4 -9 -11 -9 -3 5 9 9 8 2 -6 -8 -9 -7 -3 3 9 10 8 2 -3 -9 -10 -7 -2 5 9 11 7 1 -4 -7 -10 -9 -3 3 7 8 8 2 -4 -7 -10 -8 -2 4 7 11 8 2 -3 -9 -9 -7 -2 4 7 11 5 1 -4 -9 -12 -7 -2 1 9 10 7 3 -3 -9 -11 -7 0 4 9 9 6 3 -5 -8 -10 -8 -1 3 8 10 8 1 -5 -8 -12 -7 -3 3 9 10 7 2 -3 -9 -9 -8 -3 6 9 10 7 0 -6 -10 -10 -5 0 6 10 10 8 0 -4 -8 -10 -6 -3 4 10 11 5 2 -4 -12 -10 -7 -1 5 10 9 7 1 -6 -10 -11 -6 -2 7 9 10 8 0 -6 -8 -8 -5 0 7 9 10 6 0 -6 -9 -10 -5 -1 6 10 9 3 0 -8 -9 -9 -4 -1 8 9 8 4 -2 -6 -10 -9 -6 3 7 11 9 6 0 -7 -9 -8 -4 2 9 10 9 4 -3 -6 -9 -9 -2 3 7 9 8 4 -1 -7 -9 -6 -3 5 9 10 10 3 -4 -10 -9 -9 -1 3 9 11 9 3 -3 -8 -10 -7 -1 6 9 11 8 2 -4 -10 -9 -7 -2 4 9 8 6 0 -3 -10 -11 -5 0 4 8 10 8 1 -6 -9 -9 -5 -1 8 9 10 6 2 -6 -11 -10 -6 1 8 9 10 5 0 -5 -9 -8 -5 1 7 11 9 4 -2 -7 -10 -8 -2 3 6 10 9 5 -5 -8 -10 -9 -4 3 7 11 9 1 -5 -8 -9 -7 -1 5 11 10 7 1 -5 -10 -10 -7 1 5 11 10 6 1 -7 -11 -10 -5 0 7 9 10 6 -2 -7 -9 -10 -5 1 7 7 9 6 -2 -8 -9 -10 -4 1 6 8 9 3 -1 -9 -10 -6 -4 3 9 9 8 3 -5 -9 -11 -7 -1 4 8 9 7 2 -6 -9 -9 -7 0 5 9 9 6 -2 -6 -10 -10 -4 1 7 9 8 7 -3 -6 -11 -9 -6 2 7 10 8 5 -3 -9 -10 -8 -2 4 9 10 6 1 -3 -9 -10 -8 -3 4 10 11 7 1 -5 -8 -9 -6 -1 6 9 9 6 2 -7 -10 -10 -5 1 7 10 10 4 1 -7 -11 -8 -3 2 9 10 9 4 -3 -8 -10 -9 -2 4 7 10 10 1 -5 -8 -9 -8 -1 6 10 9 7 0 -7 -9 -8 -5 889 -132 -845 279 808 -394 -736 488 630 -594 -537 672 438 -714 -306 757 177 -787 -69 772 -57 -747 187 722 -284 -664 376 580 -477 -509 548 426 -591 -311 641 210 -674 -115 663 1 -652 112 644 -194 -594 283 529 -378 -480 440 406 -483 -308 538 224 -571 -148 567 43 -569 55 568 -123 -526 207 480 -294 -445 347 382 -393 -298 450 234 -481 -167 481 74 -495 6 499 -68 -466 147 433 -227 -408 271 354 -314 -284 373 237 -400 -178 408 94 -427 -30 435 -21 -408 99 389 -165 -371 206 323 -252 -270 307 232 -329 -179 339 108 -370 -56 376 12 -353 60 346 -116 -335 151 293 -198 -251 249 226 -267 -177 285 115 -315 -75 322 36 -307 31 306 -79 -302 108 263 -157 -232 200 216 -216 -171 236 119 -267 -89 273 51 -261 7 269 -46 -267 71 234 -118 -213 161 203 -172 -161 195 119 -227 -97 231 63 -224 -9 239 -21 -234 45 209 -89 -196 126 187 -133 -149 160 116 -190 -104 191 70 -192 -21 209 0 -202 23 182 -65 -176 93 171 -100 -139 131 113 -156 -104 157 72 -159 -33 181 16 -176 4 159 -46 -160 69 159 -75 -126 104 107 -131 -103 127 72 -135 -37 157 28 -152 -7 137 -31 -143 50 139 -54 -114 83 100 -107 -100 105 70 -114 -42 135 35 -129 -16 119 -18 -129 33 127 -36 -101 66 95 -87 -95 81 68 -94 -44 117 42 -109 -24 102 -9 -114 18 110 -21 -90 52 88 -69 -89 63 62 -78 -43 98 46 -91 -27 86 -4 -102 5 97 -12 -78 41 82 -53 -82 46 57 -67 -41 83 46 -77 -28 74 3 -89 -2 86 -3 -68 31 74 -42 -76 37 51 -52 -43 72 47 -61 -31 61 6 -80 -7 74 3 -57 25 67 -31 -69 25 47 -44 -41 58 47 -49 -30 51 8 -71 -13 63 7 -48 18 60 -22 -62 17 42 -35 -38 50 46 -40 -28 42 12 -59 -16 55 11 -43 12 55 -15 -56 9 37 -28 -36 40 41 -30 -26 36 13 -53 -21 45 13 -35 8 50 -9 -50 1 30 -22 -34 34 42 -24 -23 28 11 -47 -21 36 15 -28 7 44 -3 -43 0 28 -17 -31 26 40 -17 -23 23 14 -42 -23 31 16 -26 3 39 0 -39 -4 23 -14 -27 25 36 -9 -18 19 12 -33 -24 25 16 -19 4 34 2 -36 -7 18 -11 -25 17 36 -7 -18 13 10 -28 -23 20 16 -13 1 31 3 -31 -10 16 -9 -23 13 33 -2 -16 11 10 -26 -22 15 15 -10 3 26 7 -28 -11 12 -7 -21 12 30 0 -16 9 8 -23 -23 14 16 -7 3 24 5 -25 -12 7 -3 -17 9 29 3 -11 4 6 -18 -20 12 15 -5 1 21 6 -20 -14 6 -5 -17 9 25 4 -10 4 7 -18 -19 6 17 -3 1 19 6 -19 -13 4 -2 -10 7 22 5 -9 0 2 -16 -19 5 14 -1 3 16 7 -17 -14 1 -2 -9 7 23 6 -9 -1 1 -15 -18 3 15 2 2 14 5 -16 -14 2 -2 -7 7 20 8 -7 -3 0 -14 -16 4 14 6 3 12 3 -15 -16 -2 1 -6 7 17 10 -5 -2 -1 -12 -14 3 16 7 1 11 3 -14 -15 -2 2 -4 6 17 8 -8 -5 -1 -10 -13 3 15 5 0 8 2 -15 -15 -2 2 -1 6 17 8 -5 -6 -4 -10 -12 3 14 7 1 5 1 -12 -13 -3 3 3 5 13 7 -5 -9 -4 -11 -9 3 13 10 1 5 -1 -13 -12 -2 3 2 8 12 8 -8 -11 -6 -8 -8 4 13 9 3 2 -1 -12 -12 -4 5 5 7 12 6 -8 -9 -7 -7 -5 5 14 8 3 0 -2 -12 -11 -1 5 5 8 12 2 -7 -12 -6 -7 -4 8 13 10 1 0 -3 -11 -12 1 6 5 8 9 1 -7 -11 -7 -3 -4 9 14 8 1 -2 -6 -11 -11 -1 6 6 8 7 0 -7 -11 -5 -2 -1 9 13 8 0 -5 -8 -11 -9 1 9 7 7 5 -2 -11 -11 -5 -2 4 7 11 8 -3 -5 -7 -11 -6 3 8 9 7 2 -4 -12 -11 -4 1 4 8 12 3 -4 -9 -9 -10 -4 4 11 9 4 2 -6 -11 -9 -2 3 6 9 8 1 -5 -9 -8 -7 -3 8 12 6 3 -3 -6 -11 -10 -2 5 10 8 9 1 -7 -10 -9 -6 1 7 11 7 1 -3 -9 -10 -8 0 7 9 8 8 -1 -9 -11 -7 -1 2 8 11 8 -2 -6 -8 -10 -4 3 11 8 6 4 -2 -9 -11 -4 2 4 10 11 4 -2 -7 -7 -8 -4 6 9 9 8 2 -5 -11 -7 -3 1 8 10 9 2 -6 -11 -9 -7 0 7 10 8 4 -3 -8 -10 -7 0 6 7 9 6 -2 -9 -9 -8 -3 3 10 9 7 1 -5 -9 -10 -6 2 7 9 8 3 -5 -8 -12 -5 0 4 9 10 4 -6 -7 -10 -8 -4 5 7 10 6 1 -5 -10 -8 -5 1 7 12 8 -1 -6 -9 -10 -6 -2 8 9 9 3 -2 -9 -12 -7 -2 6 9 11 6 0 -7 -10 -9 -3 3 9 10 6 0 -5 -10 -9 -3 2 8 10 10 4 -5 -10 -9 -6 0 6 11 8 4 -3 -6 -9 -8 -1 5 10 8 4 0 -7 -11 -8 -4 4 8 10 8 0 -7 -9 -9 -6 1 7 11 8 1 -3 -9 -9 -6 1 8 13 9 4 -3 -7 -11 -7 -1 6 9 9 6 -1 -4 -10 -10 -3 4 8 10 6 -1 -5 -9 -8 -4 3 9 9 7 2 -7 -10 -9 -6 1 6 11 8 6 -3 -9 -11 -7 -1 7 8 10 4 -4 -6 -8 -7 -2 3 9 10 5 -2 -7 -12 -8 -2 3 8 10 7 0 -7 -9 -8 -4 2 8 10 8 4 -4 -11 -9 -5 1 7 10 9 2 -4 -9 -10 -6 -2 6 10 8 4 -2 -7 -10 -8 -2 5 10 12 5 -1 -7 -10 -10 -3 4 6 9 8 0 -5 -8 -9 -4 0 8 10 6 1 -4 -8 -11 -6 1 7 9 9 2 -5 -8 -8 -6 1 6 10 9 2 -2 -9 -9 -8 0 6 9 9 6 -3 -7 -10 -8 -4 3 11 10 6 -1 -7 -11 -10 -2 3 5 10 7 0 -6 -10 -9 -3 1 8 10 7 2 -5 -8 -8 -8 -1 7 9 9 4 -4 -10 -9 -6 0 7 11 10 5 -3 -8 -11 -7 0 5 9 8 5 -1 -9 -10 -8 -3 5 10 9 5 -2 -8 -10 -9 -3 5 9 11 7 0 -7 -11 -8 -5 4 9 9 7 1 -7 -10 -9 -3 3 8 9 7 1 -6 -10 -9 -5 2 8 9 6 1 -6 -8 -10 -8 0 8 8 9 3 -5 -8 -12 -7 -2 7 10 8 2 -3 -8 -10 -7 -2 5 11 9 4 -3 -7 -12 -7 -2 6 11 10 5 1 -8 -10 -5 -3 6 11 10 6 -1 -7 -10 -9 -3 5 8 8 7 -1 -6 -9 -10 -4 3 8 9 7 0 -6 -8 -9 -3 5 7 9 6 2 -6 -9 -11 -4 3 7 10 8 3 -4 -11 -10 -5 1 7 8 7 3 -5 -9 -10 -7 0 8 9 7 4 -3 -8 -10 -8 -1 7 12 8 3 -5 -8 -11 -7 1 8 9 8 4 -4 -9 -11 -7 0 6 11 8 4 -3 -9 -12 -6 -2 7 10 9 4 -4 -9 -9 -8 -1 6 10 9 6 -1 -8 -11 -8 0 5 8 9 5 -1 -7 -10 -7 -2 6 8 11 6 -2 -7 -9 -8 -1 4 8 11 5 0 -5 -10 -8 -4 3 9 10 6 0 -5 -9 -9 -2 4 11 11 7 -2 -4 -10 -8 -5 4 10 11 6 1 -7 -10 -11 -3 4 8 10 5 -1 -7 -10 -9 -3 5 9 10 6 1 -6 -10 -9 -2 5 11 10 7 1 -6 -11 -11 -5 3 8 9 7 0 -5 -11 -11 -4 4 9 10 5 0 -5 -8 -9 -1 5 8 10 6 -1 -5 -10 -9 -5 4 8 10 8 -1 -6 -10 -10 -5 4 9 9 7 1 -6 -8 -9 -5 2 9 10 8 2 -6 -10 -10 -4 4 11 9 7 1 -6 -11 -9 -5 3 9 9 7 0 -7 -11 -7 -4 4 8 10 7 0 -6 -9 -10 -4 3 9 10 7 1 -7 -10 -8 -4 4 12 9 4 -1 -6 -9 -10 -4 6 9 10 7 0 -7 -10 -8 -3 3 9 11 4 0 -9 -10 -7 -3 5 9 11 6 -1 -8 -10 -8 -3 4 10 8 7 -2 -7 -11 -8 -2 6 10 9 5 -1 -8 -9 -8 0 5 9 8 4 -1 -8 -10 -5 0 5 11 9 6 -2 -8 -9 -7 -2 6 8 11 5 -1 -9 -9 -6 0 6 13 10 3 -4 -7 -11 -7 0 5 12 8 4 -5 -7 -8 -6 1 8 9 7 3 -4 -9 -9 -5 -1 7 11 8 2 -5 -10 -11 -4 0 7 9 9 4 -3 -10 -9 -6 3 8 10 8 0 -4 -10 -10 -5 2 8 9 7 1 -6 -8 -10 -5 5 10 12 6 -1 -5 -11 -10 -2 6 9 9 5 -1 -8 -10 -10 -4 4 9 9 6 -1 -8 -11 -9 -1 6 11 9 5 -3 -8 -9 -8 -1 5 13 9 4 -4 -9 -9 -7 -1 6 8 10 4 -3 -7 -9 -6 0 7 10 8 5 -4 -8 -10 -5 0 7 10 8 3 -5 -10 -10 -5 2 8 11 8 1 -6 -9 -10 -3 4 9 9 9 -2 -7 -9 -8 -3 3 10 11 6 -1 -6 -9 -8 -3 4 9 9 5 0 -7 -10 -8 -1 4 9 10 3 -3 -8 -8 -7 -1 5 9 8 4 -3 -7 -9 -8 1 7 10 8 3 -5 -9 -9 -5 2 9 9 9 2 -5 -9 -9 -4 1 8 12 8 2 -3 -9 -9 -3 4 10 10 6 0 -7 -10 -8 -1 4 9 8 5 -2 -7 -10 -7 -1 6 10 10 5 -2 -7 -9 -6 -2 5 10 9 3 -4 -7 -9 -6 1 6 10 8 3 -6 -10 -11 -5 2 7 9 7 1 -7 -10 -10 -5 2 8 10 6 0 -6 -10 -9 -2 4 9 9 5 -2 -11 -10 -6 -1 6 10 10 4 -5 -8 -9 -5 2 8 11 8 3 -4 -10 -11 -6 1 7 9 7 2 -5 -10 -9 -6 1 10 9 7 1 -8 -11 -9 -5 4 8 11 5 -1 -7 -11 -7 -2 6 8 9 4 -3 -10 -10 -7 0 6 9 9 3 -6 -8 -11 -6 0 9 11 7 2 -5 -11 -11 -3 2 9 11 6 1 -7 -11 -10 -3 5 10 9 4 -2 -8 -11 -7 -1 6 10 9 5 -5 -9 -9 -7 2 7 11 8 3 -3 -11 -8 -5 3 8 11 7 -1 -6 -11 -10 -3 4 10 10 7 -2 -5 -10 -6 -1 7 10 8 3 -3 -9 -7 -6 2 7 9 8 3 -4 -10 -7 -5 2 7 11 9 1 -6 -8 -9 -4 4 9 9 7 -1 -8 -11 -6 -1 5 11 8 5 0 -8 -12 -7 -1 8 12 10 1 -5 -9 -9 -4 2 11 8 7 3 -6 -7 -8 -1 3 8 9 4 -2 -8 -9 -7 -4 5 10 13 3 -3 -11 -9 -6 1 8 11 11 3 -5 -10 -10 -5 3 7 9 6 1 -7 -10 -9 -2 4 7 9 5 -1 -9 -8 -7 0 5 10 7 4 -3 -9 -8 -5 2 8 11 7 0 -7 -10 -10 -4 3 10 9 6 -1 -7 -11 -8 -3 6 10 10 3 -3 -7 -10 -6 0 7 9 9 2 -4 -9 -10 -6 0 8 11 7 0 -7 -11 -10 -1 6 11 7 6 -1 -9 -9 -8 -1 3 11 9 2 -3 -9 -10 -4 1 8 10 9 1 -6 -9 -8 -2 2 9 7 5 0 -9 -9 -7 -1 5 10 9 6 -3 -9 -9 -5 2 8 9 7 1 -6 -10 -10 -5 3 8 9 5 -1 -7 -12 -7 -2 5 10 9 4 -4 -9 -10 -6 0 8 9 8 1 -7 -10 -7 -3 4 8 11 7 0 -8 -11 -9 0 3 10 9 4 -4 -9 -9 -6 3 8 10 6 0 -5 -10 -9 -5 3 9 10 5 -2 -8 -11 -7 -1 6 11 9 3 -4 -9 -10 -5 0 8 11 7 0 -7 -11 -9 -1 3 10 9 5 -3 -6 -11 -6 0 7 9 9 3 -4 -11 -11 -5 2 7 11 6 1 -6 -11 -10 -2 4 9 11 4 0 -8 -11 -7 0 7 10 9 4 -5 -10 -9 -5 4 8 8 8 1 -6 -11 -9 -3 5 9 10 4 -4 -9 -8 -7 3 6 10 7 2 -5 -9 -8 -4 4 8 11 5 -2 -7 -10 -7 -3 7 10 7 4 -6 -9 -11 -4 1 6 11 7 0 -6 -10 -8 -2 5 9 9 4 -1 -10 -10 -6 -1 6 9 8 3 -6 -10 -9 -4 2 10 13 5 -1 -6 -10 -7 -1 8 8 9 3 -5 -10 -10 -5 3 10 10 6 1 -7 -10 -7 -3 4 8 10 4 -3 -10 -10 -5 2 8 10 8 1 -7 -10 -8 -5 3 11 9 5 -2 -8 -11 -7 -1 6 13 8 3 -3 -11 -9 -5 3 10 9 7 0 -5 -11 -9 -1 6 11 9 3 -4 -8 -10 -6 1 8 8 7 0 -5 -11 -9 -5 5 11 9 3 -4 -6 -11 -5 1 7 9 8 1 -7 -10 -8 -3 2 6 9 4 -2 -7 -9 -7 -1 6 10 8 1 -6 -9 -8 -4 3 9 9 5 -1 -7 -11 -8 -1 5 9 9 3 -5 -9 -10 -4 3 8 10 7 0 -6 -9 -9 0 5 12 7 4 -6 -11 -9 -5 2 8 8 8 1 -6 -9 -7 -3 5 11 10 4 -3 -9 -11 -5 2 8 10 7 1 -7 -10 -9 -3 5 10 9 5 -3 -7 -10 -6 -1 8 11 8 1 -5 -11 -8 -2 6 9 10 3 -2 -8 -8 -7 1 7 11 8 1 -6 -9 -9 -3 2 10 8 5 -2 -9 -10 -6 3 7 10 8 2 -6 -10 -8 -2 5 9 9 4 -4 -7 -11 -7 0 7 10 8 0 -5 -11 -9 -3 3 9 10 3 -4 -8 -11 -6 1 7 10 9 0 -6 -12 -7 -2 5 12 10 4 -2 -7 -10 -5 1 7 8 8 0 -5 -12 -10 -3 4 9 9 5 -3 -9 -9 -5 2 6 11 7 3 -5 -8 -9 -2 5 10 10 5 -2 -8 -12 -5 2 8 10 8 2 -8 -10 -7 -3 5 9 9 4 -2 -9 -10 -5 1 8 10 8 -1 -7 -8 -10 -2 5 8 7 2 -5 -9 -9 -5 1 8 12 7 -2 -8 -9 -9 -2 7 8 10 2 -5 -8 -11 -5 4 10 11 6 -3 -7 -10 -7 -2 6 11 10 2 -4 -9 -9 -5 2 8 10 6 -2 -7 -11 -8 0 6 10 9 2 -5 -10 -10 -4 5 8 9 5 -3 -7 -11 -5 -1 6 10 9 0 -6 -11 -5 -4 5 8 9 5 0 -9 -8 -6 2 8 10 6 2 -7 -9 -8 -2 5 9 7 3 -4 -8 -8 -6 1 10 10 4 -1 -10 -9 -9 0 7 11 8 2 -6 -11 -9 -4 3 8 9 3 -2 -7 -10 -7 1 8 10 7 3 -7 -9 -8 -2 6 8 10 4 -3 -8 -10 -4 3 9 9 7 -1 -7 -11 -8 -2 7 9 7 2 -7 -10 -10 -2 4 7 10 6 -1 -7 -12 -7 1 9 10 7 -1 -8 -11 -7 -2 3 10 8 4 -2 -9 -9 -5 2 9 9 6 0 -7 -9 -11 -1 7 9 8 4 -4 -12 -11 -5 2 10 9 5 -4 -8 -11 -7 1 8 9 8 1 -6 -9 -8 -1 5 10 9 5 -4 -10 -11 -5 1 8 10 6 -2 -9 -10 -7 0 8 10 7 1 -5 -9 -10 -3 5 10 10 4 -4 -7 -11 -4 2 8 12 6 0 -7 -9 -9 -2 6 11 9 2 -7 -9 -10 -2 4 11 10 5 -4 -7 -9 -7 1 7 10 7 1 -7 -10 -9 -2 5 11 8 3 -4 -9 -9 -3 4 7 11 7 -1 -7 -10 -6 0 6 10 7 1 -6 -8 -6 -2 6 10 8 4 -5 -10 -9 -5 3 7 11 5 0 -9 -11 -7 -1 7 9 8 1 -6 -10 -7 -3 7 9 9 2 -2 -9 -10 -5 5 8 10 6 -2 -9 -10 -5 1 7 10 9 1 -6 -10 -8 -2 5 11 8 4 -3 -8 -11 -4 4 8 9 4 -3 -7 -10 -8 1 6 8 7 -1 -4 -11 -7 -1 5 10 9 3 -5 -10 -11 -5 3 9 10 7 -3 -8 -10 -6 1 8 11 8 0 -5 -11 -7 -2 5 9 8 2 -5 -12 -8 -3 3 8 9 5 -4 -8 -11 -6 1 9 10 7 1 -7 -10 -9 0 6 11 8 3 -6 -10 -7 -1 5 7 11 3 -4 -8 -10 -5 2 8 11 6 -2 -7 -9 -7 -1 7 9 7 1 -6 -9 -8 -2 5 10 8 3 -3 -10 -11 -4 5 7 10 5 -3 -7 -10 -6 1 8 10 6 1 -7 -11 -7 2 6 9 7 2 -4 -10 -8 -4 3 9 9 4 -3 -7 -9 -5 2 9 9 7 -1 -8 -9 -7 1 9 11 8 2 -7 -10 -7 -2 4 10 9 3 -5 -10 -9 -4 3 8 9 5 -2 -9 -8 -6 3 11 11 5 -1 -9 -10 -6 -1 5 10 8 -1 -6 -9 -9 -2 6 10 8 2 -5 -9 -9 -3 5 10 8 3 -4 -8 -10 -6 0 8 9 7 -2 -9 -11 -7 1 8 11 7 3 -5 -9 -8 -1 4 9 7 1 -3 -9 -11 -5 4 10 10 4 -4 -10 -11 -5 5 9 7 4 -4 -7 -10 -6 0 9 10 6 -1 -8 -9 -9 1 6 11 9 2 -7 -8 -9 -2 5 6 8 4 -4 -9 -9 -5 4 5 12 2 -2 -8 -11 -7 2 7 10 6 -2 -6 -9 -6 2 7 9 7 0 -6 -11 -8 0 6 11 7 1 -3 -9 -9 -3 4 10 10 4 -3 -8 -8 -6 2 7 11 4 -1 -7 -10 -5 1 8 9 8 -1 -6 -10 -7 -2 6 10 8 2 -6 -11 -8 -2 6 11 8 4 -3 -7 -9 -2 5 10 9 3 -5 -11 -9 -5 3 8 10 4 -3 -7 -8 -5 3 8 10 7 0 -7 -11 -9 -2 7 11 7 0 -7 -8 -8 -1 7 11 7 2 -5 -9 -10 -4 5 9 8 2 -3 -9 -10 -3 2 11 11 4 -3 -9 -9 -5 3 9 11 5 -1 -6 -10 -8 2 10 9 7 -1 -7 -10 -8 -1 7 11 8 1 -5 -10 -8 -3 6 10 9 1 -4 -9 -7 -5 4 8 9 4 -5 -10 -8 -5 2 8 9 5 -5 -9 -11 -5 2 8 9 3 -2 -9 -11 -8 1 9 9 7 -2 -5 -12 -7 0 7 9 9 0 -7 -9 -7 -2 5 10 10 0 -6 -10 -9 -4 7 9 9 3 -5 -8 -7 -2 5 10 10 5 -3 -8 -11 -6 4 9 10 4 -3 -9 -10 -6 3 8 9 4 -2 -9 -8 -7 1 7 11 7 1 -10 -11 -7 0 8 9 6 0 -7 -10 -8 0 6 8 7 2 -7 -8 -9 0 6 9 7 2 -3 -9 -8 -4 4 10 8 3 -4 -9 -10 -4 4 9 9 4 -2 -10 -9 -4 2 8 11 5 -3 -8 -10 -6 2 8 10 6 -3 -8 -9 -7 2 8 10 7 -2 -9 -9 -5 0 8 11 6 1 -6 -9 -8 1 7 11 6 -1 -5 -9 -6 -1 5 10 8 1 -6 -9 -8 -3 4 10 8 2 -5 -10 -7 -3 4 8 8 3 -6 -9 -10 -4 4 9 10 4 -3 -9 -10 -4 3 9 11 6 -4 -11 -8 -3 3 7 10 5 -4 -9 -9 -4 4 8 11 7 -3 -9 -11 -6 2 8 10 5 -2 -8 -8 -6 1 8 11 6 -1 -6 -10 -6 3 7 9 8 -1 -8 -9 -6 -2 8 10 7 1 -7 -9 -6 1 8 10 8 1 -4 -10 -9 1 7 11 9 1 -7 -10 -9 -1 8 9 8 3 -6 -10 -8 -3 7 10 10 2 -5 -10 -8 -3 6 12 9 2 -6 -9 -9 -2 4 9 8 1 -6 -9 -9 -4 4 10 8 1 -6 -9 -7 -3 5 11 9 5 -4 -10 -9 -3 4 10 10 5 -3 -8 -9 -6 5 9 10 4 -3 -8 -9 -4 1 9 9 2 -4 -9 -9 -4 2 9 9 4 -2 -10 -9 -5 3 8 10 5 -5 -9 -8 -6 3 8 10 4 -2 -9 -10 -4 5 8 11 7 -4 -10 -10 -6 3 10 9 7 -3 -9 -9 -6 2 10 10 7 -2 -7 -9 -2 1 9 9 8 -2 -8 -10 -5 5 7 9 6 -3 -8 -9 -6 2 8 9 4 -2 -8 -10 -4 2 9 9 5 -2 -8 -9 -6 0 7 8 4 -3 -9 -9 -6 3 6 10 6 -1 -7 -11 -5 2 8 10 6 -2 -10 -10 -5 3 7 10 6 -1 -7 -10 -7 3 8 13 7 -2 -6 -10 -7 1 10 11 7 0 -9 -10 -5 3 7 9 7 -4 -10 -11 -7 0 8 8 7 -3 -7 -10 -5 3 7 10 7 -1 -8 -10 -4 2 7 9 5 -4 -8 -11 -4 3 8 9 5 -3 -9 -9 -5 3 8 8 6 -4 -9 -9 -6 2 7 10 4 -4 -10 -10 -4 3 10 10 4 -3 -9 -8 -5 3 9 8 4 -3 -7 -10 -5 2 9 9 3 -2 -10 -8 -4 2 10 9 4 -3 -11 -8 -4 3 9 9 4 -3 -8 -10 -4 4 10 9 3 -4 -9 -10 -4 5 8 10 3 -6 -11 -9 -4 4 10 8 1 -4 -11 -8 -2 5 9 8 3 -5 -8 -8 0 5 11 8 2 -4 -9 -8 -3 7 10 11 2 -7 -11 -7 -3 6 7 7 1 -4 -10 -8 -1 5 10 8 1 -8 -9 -7 1 6 10 7 0 -7 -10 -8 0 9 10 7 -1 -7 -10 -7 3 8 11 6 -3 -7 -10 -6 2 8 10 6 -3 -8 -9 -6 3 8 8 4 -2 -9 -12 -3 0 8 8 4 -5 -9 -10 -3 4 9 10 3 -4 -9 -9 -3 3 8 10 3 -4 -9 -9 -3 5 7 10 3 -3 -10 -8 -2 4 10 7 3 -5 -11 -7 -1 6 9 7 1 -5 -10 -7 -1 6 9 8 0 -5 -11 -8 -1 7 10 9 2 -7 -11 -6 0 8 9 7 -1 -9 -9 -6 2 9 9 6 -1 -9 -8 -6 4 7 10 5 -2 -9 -11 -5 4 7 8 4 -4 -10 -8 -6 5 10 9 4 -4 -9 -11 -2 5 8 7 2 -4 -9 -8 -1 5 11 7 1 -6 -11 -6 -2 8 10 7 1 -6 -12 -8 1 9 10 6 1 -9 -8 -5 0 7 9 7 0 -7 -10 -5 3 9 12 7 -2 -7 -9 -5 3 8 11 4 -3 -11 -10 -4 5 8 11 5 -4 -8 -10 -4 6 10 10 2 -6 -10 -8 -1 4 9 7 1 -7 -10 -9 0 8 10 5 0 -7 -11 -7 -1 9 9 4 0 -8 -10 -6 2 9 10 5 -2 -9 -9 -6 1 9 9 6 -3 -9 -8 -5 3 9 9 4 -4 -10 -9 -3 5 10 10 4 -5 -10 -8 -3 5 10 6 1 -7 -11 -9 0 8 11 6 0 -7 -9 -9 -1 7 11 7 -2 -7 -8 -5 1 9 9 6 -3 -7 -10 -4 4 8 10 5 -5 -9 -10 -5 5 10 9 2 -8 -10 -10 -2 5 11 6 1 -6 -10 -6 -1 6 10 7 0 -9 -13 -5 0 7 9 7 0 -8 -11 -4 2 8 9 4 -4 -9 -11 -5 5 8 9 4 -4 -9 -9 -1 5 11 7 2 -6 -8 -9 -1 7 9 7 0 -5 -11 -7 1 5 12 8 0 -8 -9 -4 3 9 10 6 -4 -8 -10 -2 3 9 10 3 -5 -11 -9 -3 5 9 9 1 -5 -10 -8 -1 6 10 7 0 -5 -8 -7 -2 8 10 5 0 -8 -13 -6 1 8 8 7 -1 -10 -11 -3 3 9 6 4 -4 -9 -8 -3 5 9 9 3 -6 -10 -9 1 8 10 5 1 -8 -10 -9 2 9 11 7 -2 -7 -10 -7 2 7 9 6 -4 -9 -10 -4 4 11 9 2 -5 -9 -7 -1 7 8 8 3 -6 -11 -6 1 8 10 7 -1 -8 -10 -7 1 8 10 5 -3 -10 -9 -5 3 9 8 3 -5 -9 -9 -2 6 10 8 2 -5 -11 -6 -1 8 10 6 1 -7 -11 -5 0 8 9 5 -3 -9 -9 -5 5 8 10 4 -3 -11 -10 -2 4 11 10 2 -4 -12 -8 -2 7 10 7 0 -7 -11 -6 0 6 11 6 -3 -6 -8 -4 2 10 9 5 -5 -10 -9 -2 4 9 7 1 -5 -11 -7 -1 7 10 7 2 -8 -10 -6 2 8 10 5 -3 -10 -9 -5 4 9 9 4 -4 -9 -7 -3 5 9 8 0 -6 -11 -7 -1 7 9 5 -1 -8 -9 -5 1 7 9 7 -4 -8 -11 -6 4 9 9 3 -5 -10 -8 -3 7 10 9 -1 -8 -11 -8 0 6 10 5 0 -8 -11 -5 2 9 10 5 -4 -7 -8 -4 5 11 9 2 -7 -10 -7 -3 6 11 8 0 -8 -11 -6 2 8 11 5 -3 -9 -10 -3 5 10 8 5 -4 -11 -10 -3 6 11 9 0 -6 -9 -7 0 8 9 3 -2 -9 -9 -5 5 9 12 5 -3 -10 -8 -3 7 9 8 1 -6 -8 -7 -2 6 11 7 -1 -8 -9 -5 2 10 12 6 -4 -8 -10 -5 3 9 9 3 -5 -10 -8 -1 7 9 8 0 -11 -9 -4 0 8 10 6 -2 -7 -11 -3 3 10 9 3 -4 -10 -10 -2 6 9 7 0 -6 -8 -6 -1 8 10 5 -1 -8 -9 -5 2 10 7 5 -5 -9 -8 -2 6 10 9 -1 -8 -10 -6 0 9 12 6 -2 -10 -10 -3 5 10 8 4 -5 -10 -8 -2 6 10 8 -1 -7 -8 -7 2 8 11 6 -4 -8 -9 -4 2 9 9 4 -5 -9 -9 -3 5 12 7 0 -6 -12 -9 2 9 10 6 -2 -9 -10 -3 4 10 8 1 -5 -11 -7 -1 6 11 8 -2 -6 -10 -8 2 9 10 5 -2 -9 -11 -4 3 10 9 2 -5 -9 -9 -2 5 11 9 0 -7 -10 -6 2 9 10 3 -3 -10 -10 -5 5 10 9 2 -5 -11 -8 1 6 9 7 -1 -8 -9 -6 2 10 11 4 -5 -10 -9 -1 6 10 8 2 -7 -10 -6 2 8 11 7 -2 -7 -10 -5 4 8 11 4 -5 -8 -8 -1 7 10 8 0 -8 -9 -7 2 10 11 5 -2 -8 -9 -4 4 10 8 3 -6 -9 -7 0 6 12 7 -2 -8 -12 -6 1 9 11 4 -4 -8 -9 -4 5 9 8 2 -5 -11 -7 0 7 10 7 -4 -9 -8 -4 4 9 9 2 -5 -10 -7 -2 6 10 7 -2 -8 -12 -7 3 10 8 5 -4 -10 -8 -4 6 9 8 1 -7 -11 -8 1 8 10 6 -3 -10 -8 -4 4 12 9 3 -6 -10 -8 -1 7 8 6 -2 -8 -11 -5 2 10 10 3 -3 -8 -8 -2 6 9 8 2 -8 -9 -6 2 7 7 5 -4 -8 -9 -5 6 10 7 2 -5 -12 -8 -1 8 10 5 -1 -8 -10 -5 4 8 9 4 -3 -11 -9 -2 6 11 7 -1 -8 -9 -6 1 7 10 3 -2 -9 -9 -3 4 10 9 1 -7 -11 -7 1 7 9 6 -1 -11 -8 -4 4 9 9 2 -6 -12 -8 0 6 8 7 0 -6 -11 -6 4 8 9 3 -6 -10 -7 -1 6 11 7 -1 -7 -9 -7 3 8 10 4 -3 -10 -8 -4 4 10 7 -2 -6 -10 -6 1 8 9 3 -3 -9 -10 -3 6 10 10 3 -5 -11 -8 1 7 10 6 -2 -8 -12 -4 4 7 10 4 -6 -11 -7 -1 7 11 8 -2 -9 -12 -5 3 8 8 2 -4 -12 -8 0 8 10 8 -1 -8 -11 -4 2 8 10 5 -4 -10 -9 -2 6 12 7 1 -7 -10 -5 4 11 10 3 -6 -7 -7 0 6 9 6 2 -7 -9 -6 2 10 9 5 -2 -10 -9 -4 7 9 7 1 -7 -11 -7 0 9 9 4 -3 -10 -9 -4 4 10 9 0 -8 -10 -6 0 7 11 7 -3 -10 -9 -3 6 10 9 2 -5 -11 -8 -1 6 9 6 -4 -9 -10 -3 5 10 7 1 -7 -11 -6 0 9 9 5 -3 -9 -9 -3 5 9 8 4 -6 -10 -6 1 7 9 7 -2 -9 -9 -3 6 10 8 3 -5 -12 -8 -1 6 9 4 -2 -9 -9 -3 4 10 9 1 -8 -11 -9 0 8 8 6 -3 -9 -11 -3 4 10 8 3 -4 -10 -8 0 8 11 5 -3 -10 -10 -3 5 11 8 0 -6 -11 -7 1 8 10 4 -2 -10 -8 -3 4 10 7 1 -7 -9 -6 1 9 10 3 -3 -10 -8 -4 8 10 8 0 -7 -10 -7 2 10 9 4 -4 -11 -8 -1 6 12 8 1 -7 -10 -5 3 9 10 5 -4 -9 -9 -1 4 11 8 -1 -7 -10 -6 0 9 8 4 -4 -11 -10 0 7 11 5 -1 -8 -9 -4 0 11 8 3 -6 -10 -10 -1 7 10 6 -2 -9 -11 -5 3 8 9 1 -5 -10 -7 -2 7 11 5 -1 -10 -10 -4 5 11 10 3 -6 -11 -7 -1 8 10 7 -3 -11 -10 -3 6 8 7 1 -8 -10 -7 4 7 9 5 -4 -9 -9 -1 5 9 7 0 -6 -9 -6 2 9 8 5 -4 -10 -7 -1 6 10 6 -2 -9 -10 -4 3 10 10 3 -6 -10 -8 0 8 9 5 -2 -11 -10 -3 3 9 8 1 -7 -11 -6 2 8 8 4 -4 -10 -10 -3 5 11 8 2 -7 -10 -6 3 10 10 4 -4 -9 -7 -2 6 10 5 -1 -8 -10 -7 4 8 11 2 -6 -10 -7 -2 7 11 5 -3 -9 -9 -3 6 9 8 2 -7 -13 -7 0 8 10 4 -3 -8 -9 -3 6 11 6 -1 -8 -10 -2 4 9 9 3 -5 -9 -8 -2 7 9 5 -3 -8 -11 -4 4 9 8 1 -7 -9 -8 3 8 9 5 -2 -9 -8 -2 6 9 8 -1 -8 -10 -6 2 8 9 2 -5 -10 -8 -1 6 8 5 -2 -10 -10 -4 3 9 9 1 -6 -12 -7 1 9 9 3 -5 -10 -7 -3 4 10 8 0 -8 -9 -6 4 8 8 2 -6 -10 -9 0 7 9 6 -3 -9 -10 -4 4 11 7 1 -6 -11 -6 -1 10 9 3 -4 -10 -9 -1 5 11 6 -3 -9 -9 -6 4 9 10 1 -7 -9 -8 0 7 6 6 -3 -8 -11 -3 5 11 8 1 -7 -10 -6 1 8 9 5 -5 -9 -9 0 6 10 3 -2 -9 -9 -3 5 10 7 3 -8 -9 -7 2 8 10 4 -6 -12 -9 -2 6 10 6 -2 -8 -10 -5 4 7 11 3 -7 -11 -6 1 7 11 3 -3 -10 -9 -3 4 9 8 -1 -8 -9 -1 5 8 9 2 -6 -10 -8 1 7 10 7 -2 -9 -10 -2 7 10 7 -2 -6 -11 -6 3 9 11 3 -7 -11 -7 1 8 9 6 -2 -10 -8 -2 6 10 6 1 -9 -11 -5 4 10 11 3 -5 -9 -6 0 7 10 5 -4 -9 -9 -4 3 9 8 0 -7 -9 -6 1 8 8 2 -5 -10 -7 -1 7 9 3 -4 -8 -8 -2 6 10 8 0 -8 -11 -5 4 10 9 2 -5 -10 -8 3 8 10 7 -2 -9 -9 -2 6 10 7 -1 -8 -12 -3 3 10 8 3 -6 -8 -8 1 8 12 5 -2 -11 -7 -2 5 11 7 -1 -8 -10 -4 4 9 10 3 -6 -9 -9 1 9 11 4 -5 -10 -9 -2 5 12 8 1 -8 -10 -4 5 10 9 0 -6 -10 -8 2 9 9 6 -4 -10 -7 -1 8 11 7 -1 -8 -8 -4 5 10 7 1 -6 -9 -7 3 10 9 2 -4 -11 -7 -2 7 9 6 -1 -9 -9 -3 5 9 7 0 -8 -10 -4 2 7 9 3 -7 -9 -8 0 8 10 4 -4 -10 -8 -2 7 10 8 -1 -10 -12 -6 4 10 8 2 -6 -10 -5 2 10 10 3 -6 -11 -8 -1 8 9 6 -2 -10 -10 -1 6 9 9 0 -7 -10 -4 5 9 9 2 -5 -10 -7 2 8 9 3 -4 -7 -7 -3 4 8 5 -1 -9 -9 -3 8 10 8 0 -9 -9 -4 3 9 9 3 -6 -11 -8 1 9 10 6 -2 -9 -10 -2 6 8 7 1 -8 -10 -5 4 8 8 3 -6 -10 -6 4 8 8 1 -6 -12 -8 0 8 10 5 -3 -11 -8 -3 5 9 7 0 -8 -9 -4 4 8 8 4 -6 -10 -6 0 10 9 4 -6 -8 -10 -2 7 9 5 -4 -10 -10 -5 5 10 7 -1 -8 -11 -4 4 10 7 1 -6 -10 -5 2 10 12 2 -7 -12 -5 -1 6 10 5 -3 -8 -10 -3 6 10 6 -2 -9 -9 -5 4 9 8 2 -6 -8 -6 3 9 8 5 -6 -9 -7 1 9 11 5 -5 -10 -9 -2 7 11 7 -2 -7 -9 -5 4 11 10 1 -8 -9 -6 3 9 9 2 -5 -9 -6 0 9 10 4 -4 -10 -8 -1 7 11 5 -2 -9 -8 -2 4 10 6 0 -9 -9 -4 3 11 10 1 -7 -10 -6 2 10 8 4 -5 -11 -7 0 7 11 3 -3 -11 -9 -1 8 11 6 -1 -9 -12 -4 4 10 7 0 -8 -10 -6 5 8 11 3 -5 -10 -5 1 8 9 4 -3 -9 -11 1 8 8 5 -4 -9 -8 -2 8 11 6 -1 -8 -9 -4 7 10 8 0 -8 -9 -4 3 10 8 2 -8 -10 -7 0 11 10 5 -3 -9 -10 0 8 10 6 -3 -9 -8 -2 7 10 7 0 -9 -10 -5 4 9 9 1 -7 -11 -6 3 11 8 1 -5 -11 -8 -2 8 10 3 -5 -8 -8 0 8 9 6 -4 -8 -8 -1 6 11 6 -3 -9 -10 -4 4 9 8 0 -8 -11 -6 5 11 9 1 -7 -11 -7 3 11 8 4 -6 -8 -7 0 8 10 3 -6 -7 -9 -2 7 9 7 -4 -8 -8 -1 5 10 7 -1 -8 -10 -7 5 9 9 0 -8 -10 -5 2 10 9 1 -7 -12 -7 3 7 9 3 -7 -11 -6 1 6 9 6 -5 -10 -7 -1 8 12 6 -3 -9 -9 -1 6 9 7 -1 -9 -11 -3 6 10 7 0 -10 -10 -4 2 9 9 1 -9 -9 -5 2 8 7 3 -6 -10 -8 2 8 10 4 -4 -9 -7 1 7 11 4 -6 -9 -10 -1 7 11 5 -3 -9 -10 -4 5 11 6 -2 -8 -8 -4 2 11 7 -1 -7 -9 -5 3 10 7 1 -8 -11 -6 2 8 8 2 -6 -11 -7 3 9 9 3 -5 -10 -7 0 8 11 3 -4 -10 -9 -1 7 9 6 -3 -9 -7 -2 8 10 6 -2 -9 -9 -4 5 10 6 0 -8 -9 -4 3 11 8 2 -8 -9 -5 3 10 10 3 -7 -11 -8 3 10 10 3 -3 -9 -7 1 9 10 3 -4 -10 -8 -1 7 9 4 -3 -10 -11 -2 8 10 5 -4 -10 -10 -3 5 8 6 -2 -8 -10 -3 4 11 7 -2 -7 -9 -2 4 9 8 1 -8 -9 -5 4 10 9 1 -6 -10 -5 2 10 9 0 -5 -13 -7 3 8 8 3 -5 -9 -6 1 9 10 4 -6 -10 -8 -1 9 10 5 -4 -11 -9 0 7 10 6 -4 -10 -8 -1 8 12 5 -2 -9 -8 -2 5 10 7 -1 -8 -8 -4 6 9 8 0 -7 -10 -3 4 11 9 -1 -8 -10 -5 4 11 8 -1 -7 -11 -5 5 9 7 2 -7 -9 -5 1 10 10 2 -5 -11 -8 2 8 9 2 -5 -9 -8 1 9 8 4 -4 -10 -9 2 8 10 4 -4 -9 -7 0 6 10 5 -3 -9 -9 -1 9 9 6 -3 -8 -10 -2 6 10 7 -2 -9 -7 -3 6 9 8 -1 -8 -10 -2 6 10 7 0 -8 -9 -4 5 11 9 -1 -10 -9 -3 4 10 8 1 -9 -11 -4 5 10 8 0 -8 -12 -5 3 9 10 2 -9 -9 -6 2 12 7 2 -6 -10 -6 3 9 10 2 -8 -10 -8 2 10 10 1 -7 -11 -7 0 10 10 1 -5 -10 -9 0 8 10 2 -5 -9 -7 -1 8 8 4 -3 -11 -7 0 8 11 4 -6 -9 -8 -2 8 10 5 -2 -10 -7 1 8 10 3 -1 -10 -10 1 8 12 5 -4 -10 -8 -2 8 11 7 -3 -9 -9 -3 6 8 6 -3 -9 -8 -1 4 8 5 -2 -9 -9 -3 6 10 6 -3 -7 -9 -2 5 11 6 -2 -10 -9 -5 7 9 6 -2 -8 -10 -4 4 10 6 -2 -9 -10 -3 7 11 7 -1 -9 -9 -4 6 12 7 2 -9 -10 -4 3 10 7 -1 -9 -10 -5 5 8 8 -1 -9 -9 -3 4 8 9 0 -9 -10 -5 5 9 6 -2 -8 -7 -4 5 11 7 0 -8 -9 -5 5 11 7 2 -7 -10 -5 3 9 8 1 -9 -9 -3 2 12 10 1 -6 -10 -3 5 9 8 0 -9 -10 -4 4 12 9 0 -7 -9 -6 4 9 9 1 -6 -10 -3 2 8 8 1 -7 -9 -4 5 9 7 0 -8 -9 -4 5 10 9 2 -10 -12 -5 3 12 11 0 -8 -11 -6 4 10 7 -1 -7 -10 -4 4 11 8 1 -7 -11 -4 3 10 7 1 -8 -11 -5 4 10 6 0 -10 -9 -4 3 10 7 0 -8 -10 -5 4 8 7 -1 -8 -9 -5 5 10 8 1 -9 -11 -4 4 10 8 1 -8 -10 -5 5 9 6 0 -9 -10 -5 5 11 7 -1 -9 -9 -2 5 11 7 -3 -8 -9 -3 5 13 7 -1 -8 -8 -5 5 8 5 -3 -10 -9 -3 6 10 5 -2 -10 -9 -2 6 11 7 -3 -9 -9 -2 5 10 6 -1 -9 -9 -3 6 7 8 -2 -9 -8 -2 7 9 6 -3 -10 -7 -3 6 10 5 -2 -10 -8 -1 7 10 5 -4 -11 -9 1 6 10 5 -4 -9 -7 -1 9 11 3 -5 -11 -7 2 8 11 4 -4 -9 -9 0 7 11 3 -5 -10 -7 1 10 9 3 -5 -12 -7 1 8 9 3 -4 -10 -7 1 9 7 1 -5 -10 -5 1 11 10 1 -8 -11 -6 3 10 9 2 -8 -8 -4 1 9 8 2 -7 -10 -6 3 9 8 0 -8 -9 -4 6 9 8 0 -6 -9 -3 5 12 9 0 -8 -8 -2 4 10 5 -1 -10 -9 -3 7 8 6 -2 -9 -9 0 4 9 5 -2 -10 -9 -2 8 9 6 -5 -10 -8 1 7 9 5 -1 -9 -8 0 7 10 6 -7 -9 -9 1 9 10 5 -5 -10 -7 0 9 11 2 -7 -10 -8 0 8 12 3 -7 -8 -6 3 8 7 3 -7 -10 -5 3 11 7 1 -6 -10 -4 3 10 9 1 -9 -10 -3 5 9 7 0 -8 -10 -2 5 11 9 -3 -9 -9 -3 6 10 5 -3 -7 -9 -2 9 10 5 -3 -9 -8 -2 7 11 5 -3 -11 -8 0 8 10 5 -4 -11 -8 0 8 8 3 -6 -9 -6 1 9 10 2 -6 -9 -6 4 9 8 0 -6 -9 -4 1 12 9 0 -8 -10 -4 4 10 8 -1 -10 -9 -4 4 11 6 -2 -10 -10 -2 6 9 7 -3 -9 -9 -2 7 9 6 -4 -8 -9 -1 6 10 5 -5 -10 -6 0 6 10 3 -6 -10 -6 3 8 9 3 -7 -9 -7 4 9 10 0 -7 -11 -5 4 10 7 -1 -8 -11 -3 4 11 9 0 -8 -9 -3 5 9 5 1 -9 -10 -2 6 11 6 -5 -10 -7 -2 8 10 4 -4 -10 -8 0 8 9 3 -6 -8 -9 2 8 7 3 -5 -9 -7 5 9 8 1 -7 -10 -6 3 11 8 1 -9 -10 -5 4 10 5 -2 -10 -10 -3 5 9 8 -4 -9 -10 -1 7 10 6 -4 -10 -8 1 9 9 4 -7 -10 -7 1 9 9 1 -7 -11 -6 4 11 10 0 -6 -10 -5 2 12 9 -1 -8 -10 -4 6 10 7 -2 -9 -9 -2 7 7 6 -4 -9 -9 -2 9 10 4 -4 -10 -7 0 9 11 4 -5 -10 -6 2 9 9 2 -7 -12 -5 3 11 8 1 -7 -10 -6 5 11 6 0 -8 -9 -2 5 8 5 -1 -9 -11 -3 7 11 4 -4 -9 -8 0 6 10 5 -6 -9 -8
0.00000 0.04991 0.09963 0.14917 0.19852 0.24770 0.29670 0.34552 0.39417 0.44265 0.49096 0.53910 0.58708 0.63488 0.68253 0.73002 0.77734 0.82451 0.87152 0.91837 0.96507 1.01162 1.05802 1.10427 1.15037 1.19633 1.24214 1.28781 1.33333 1.37872 1.42396 1.46907 1.51404 1.55887 1.60357 1.64814 1.69257 1.73687 1.78105 1.82509 1.86901 1.91280 1.95646 2.00000 2.04342 2.08671 2.12988 2.17294 2.21587 2.25869 2.30139 2.34397 2.38643 2.42879 2.47103 2.51315 2.55517 2.59707 2.63886 2.68055 2.72213 2.76360 2.80496 2.84621 2.88737 2.92841 2.96936 3.01020 3.05094 3.09158 3.13212 3.17256 3.21290 3.25314 3.29329 3.33333 3.37329 3.41314 3.45290 3.49257 3.53215 3.57163 3.61102 3.65032 3.68953 3.72865 3.76767 3.80661 3.84546 3.88423 3.92291 3.96150 4.00000 4.03842 4.07675 4.11500 4.15317 4.19125 4.22925 4.26717 4.30501 4.34276 4.38044 4.41804 4.45555 4.49299 4.53035 4.56763 4.60483 4.64196 4.67901 4.71598 4.75288 4.78970 4.82645 4.86313 4.89973 4.93625 4.97271 5.00909 5.04540 5.08164 5.11780 5.15390 5.18993 5.22588 5.26177 5.29758 5.33333 5.36901 5.40463 5.44017 5.47565 5.51106 5.54640 5.58168 5.61689 5.65204 5.68712 5.72214 5.75709 5.79198 5.82681 5.86157 5.89627 5.93091 5.96549 6.00000 6.03445 6.06884 6.10317 6.13744 6.17165 6.20580 6.23989 6.27392 6.30789 6.34181 6.37566 6.40946 6.44320 6.47688 6.51050 6.54407 6.57758 6.61103 6.64443 6.67777 6.71106 6.74429 6.77747 6.81059 6.84366 6.87668 6.90964 6.94254 6.97539 7.00820 7.04094 7.07364 7.10628 7.13887 7.17141 7.20390 7.23633 7.26872 7.30105 7.33333 7.36557 7.39775 7.42988 7.46197 7.49400 7.52598 7.55792 7.58981 7.62164 7.65343 7.68518 7.71687 7.74852 7.78012 7.81167 7.84317 7.87463 7.90604 7.93741 7.96873 8.00000 8.03123 8.06241 8.09354 8.12464 8.15568 8.18668 8.21764 8.24855 8.27942 8.31024 8.34102 8.37176 8.40245 8.43310 8.46371 8.49427 8.52480 8.55527 8.58571 8.61610 8.64646 8.67677 8.70703 8.73726 8.76745 8.79759 8.82769 8.85776 8.88778 8.91776 8.94770 8.97760 9.00746 9.03728 9.06706 9.09681 9.12651 9.15617 9.18579 9.21538 9.24493 9.27443 9.30390 9.33333 9.36273 9.39208 9.42140 9.45068 9.47992 9.50912 9.53829 9.56742 9.59651 9.62557 9.65459 9.68357 9.71251 9.74142 9.77030 9.79914 9.82794 9.85670 9.88543 9.91413 9.94279 9.97141 10.00000 10.02855 10.05707 10.08556 10.11401 10.14242 10.17080 10.19915 10.22746 10.25574 10.28399 10.31220 10.34037 10.36852 10.39663 10.42471 10.45275 10.48076 10.50874 10.53669 10.56460 10.59248 10.62033 10.64814 10.67592 10.70368 10.73139 10.75908 10.78674 10.81436 10.84195 10.86951 10.89704 10.92454 10.95201 10.97944 11.00685 11.03422 11.06157 11.08888 11.11616 11.14341 11.17063 11.19783 11.22499 11.25212 11.27922 11.30629 11.33333 11.36035 11.38733 11.41428 11.44121 11.46810 11.49497 11.52180 11.54861 11.57539 11.60214 11.62886 11.65555 11.68222 11.70885 11.73546 11.76204 11.78859 11.81511 11.84161 11.86808 11.89452 11.92093 11.94731 11.97367 12.00000 12.02630 12.05258 12.07882 12.10505 12.13124 12.15741 12.18355 12.20966 12.23575 12.26181 12.28784 12.31385 12.33983 12.36578 12.39171 12.41761 12.44349 12.46934 12.49516 12.52096 12.54673 12.57248 12.59820 12.62390 12.64957 12.67521 12.70083 12.72643 12.75200 12.77754 12.80306 12.82856 12.85403 12.87947 12.90489 12.93029 12.95566 12.98101 13.00633 13.03163 13.05690 13.08215 13.10738 13.13258 13.15776 13.18291 13.20804 13.23315 13.25823 13.28329 13.30832 13.33333 13.35832 13.38329 13.40823 13.43315 13.45804 13.48291 13.50776 13.53259 13.55739 13.58217 13.60693 13.63166 13.65638 13.68107 13.70573 13.73038 13.75500 13.77960 13.80418 13.82873 13.85326 13.87778 13.90226 13.92673 13.95118 13.97560 14.00000 14.02438 14.04874 14.07307 14.09739 14.12168 14.14595 14.17020 14.19443 14.21864 14.24282 14.26699 14.29113 14.31526 14.33936 14.36344 14.38750 14.41154 14.43555 14.45955 14.48353 14.50748 14.53142 14.55533 14.57923 14.60310 14.62696 14.65079 14.67460 14.69839 14.72217 14.74592 14.76965 14.79336 14.81706 14.84073 14.86438 14.88801 14.91163 14.93522 14.95879 14.98235 15.00588 15.02940 15.05289 15.07637 15.09982 15.12326 15.14668 15.17008 15.19346 15.21682 15.24016 15.26348 15.28678 15.31007 15.33333 15.35658 15.37981 15.40302 15.42621 15.44938 15.47253 15.49566 15.51878 15.54188 15.56496 15.58802 15.61106 15.63408 15.65709 15.68007 15.70304 15.72599 15.74893 15.77184 15.79474 15.81761 15.84048 15.86332 15.88614 15.90895 15.93174 15.95451 15.97726 16.00000 16.02272 16.04542 16.06810 16.09077 16.11342 16.13605 16.15866 16.18126 16.20384 16.22640 16.24894 16.27147 16.29398 16.31647 16.33895 16.36141 16.38385 16.40628 16.42869 16.45108 16.47345 16.49581 16.51815 16.54048 16.56278 16.58507 16.60735 16.62961 16.65185 16.67407 16.69628 16.71847 16.74065 16.76281 16.78495 16.80708 16.82919 16.85128 16.87336 16.89542 16.91747 16.93950 16.96151 16.98351 17.00549 17.02746 17.04941 17.07134 17.09326 17.11517 17.13705 17.15892 17.18078 17.20262 17.22444 17.24625 17.26805 17.28982 17.31159 17.33333 17.35506 17.37678 17.39848 17.42017 17.44184 17.46349 17.48513 17.50676 17.52837 17.54996 17.57154 17.59310 17.61465 17.63619 17.65770 17.67921 17.70070 17.72217 17.74363 17.76508 17.78651 17.80792 17.82932 17.85071 17.87208 17.89344 17.91478 17.93611 17.95742 17.97872 18.00000 18.02127 18.04252 18.06376 18.08499 18.10620 18.12740 18.14858 18.16975 18.19091 18.21205 18.23317 18.25429 18.27539 18.29647 18.31754 18.33860 18.35964 18.38067 18.40168 18.42268 18.44367 18.46464 18.48560 18.50654 18.52748 18.54839 18.56930 18.59019 18.61106 18.63193 18.65277 18.67361 18.69443 18.71524 18.73604 18.75682 18.77759 18.79834 18.81908 18.83981 18.86052 18.88123 18.90191 18.92259 18.94325 18.96390 18.98453 19.00515 19.02576 19.04636 19.06694 19.08751 19.10807 19.12861 19.14914 19.16966 19.19016 19.21065 19.23113 19.25160 19.27205 19.29249 19.31292 19.33333 19.35374 19.37412 19.39450 19.41486 19.43522 19.45555 19.47588 19.49619 19.51649 19.53678 19.55706 19.57732 19.59757 19.61781 19.63803 19.65825 19.67845 19.69864 19.71881 19.73898 19.75913 19.77927 19.79940 19.81951 19.83961 19.85970 19.87978 19.89985 19.91990 19.93995 19.95998 19.97999
