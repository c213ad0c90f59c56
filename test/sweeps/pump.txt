0 16 17 7 0 2 4 1 -3 -5 -1 -3 -11 -17 -12 7 18 16 4 0 5 5 0 -5 -3 0 -5 -15 -17 -2 14 18 9 2 1 5 3 -5 -5 -2 0 -11 -17 -10 6 16 15 3 1 2 4 1 -4 -4 -2 -6 -15 -15 -2 13 18 9 0 0 4 3 -5 -5 -2 -3 -12 -17 -8 8 19 13 3 1 1 4 -1 -6 -2 -1 -9 -16 -16 0 15 18 7 0 3 3 3 -5 -4 -2 -4 -13 -15 -7 9 18 10 2 0 5 2 -3 -6 -3 0 -9 -16 -12 4 15 16 3 0 5 5 0 -5 -4 0 -6 -14 -16 -4 13 18 10 1 2 5 2 -4 -4 0 -2 -12 -17 -8 9 17 13 1 -1 4 4 -1 -4 -2 1 -8 -18 -14 5 17 15 6 1 2 6 0 -4 -3 0 -3 -15 -17 -2 12 20 9 0 1 5 3 -4 -4 -3 -3 -12 -16 -11 8 17 12 3 1 6 3 -2 -4 -1 -1 -7 -18 -11 4 17 15 6 2 3 5 0 -6 -5 0 -6 -14 -17 -4 15 17 9 1 2 6 1 -4 -6 0 -4 -14 -17 -5 11 20 10 2 2 5 3 -2 -4 -1 -4 -12 -17 -9 7 17 12 3 1 5 3 -1 -6 -2 1 -9 -17 -13 4 19 16 5 0 5 5 0 -5 -3 1 -5 -15 -17 3 17 16 6 1 4 6 1 -5 -3 0 -6 -16 -17 -2 17 16 8 0 2 7 3 -5 -5 -2 -4 -12 -18 -5 13 18 11 0 0 4 4 -4 -5 0 -3 -10 -17 -8 10 19 10 1 1 5 3 -3 -6 -1 0 -10 -18 -8 6 18 13 3 0 4 5 -3 -5 -5 -1 -11 -17 -10 7 18 14 2 0 4 4 0 -5 -4 0 -10 -18 -13 5 18 14 2 0 4 6 -2 -7 -3 0 -9 -18 -13 4 18 14 3 -1 4 5 -1 -5 -2 0 -8 -18 -13 3 17 14 4 -1 3 4 -2 -5 -2 -1 -7 -18 -14 4 16 15 6 0 4 3 -1 -5 -2 0 -8 -18 -16 1 18 15 3 1 2 6 -1 -5 -2 0 -6 -17 -15 2 16 15 5 0 5 8 0 -5 -4 -1 -5 -17 -14 3 15 14 3 -3 4 6 -1 -5 -4 0 -7 -16 -12 4 18 14 3 0 4 5 0 -5 -2 -1 -8 -19 -14 5 17 14 4 0 6 5 0 -5 -4 1 -9 -20 -12 7 17 13 3 1 6 6 -1 -8 -2 -1 -13 -17 -10 7 18 11 2 0 5 3 -3 -6 0 -1 -13 -20 -9 10 19 12 1 -1 4 4 -5 -4 -1 -2 -14 -18 -9 12 19 8 -1 1 6 1 -4 -6 1 -5 -15 -16 -5 13 18 7 -2 1 5 0 -6 -2 -1 -4 -17 -16 -2 16 17 5 -3 3 5 0 -7 -4 0 -8 -17 -15 3 18 15 1 -1 4 4 -2 -7 -2 0 -8 -19 -10 8 18 13 0 0 6 5 -3 -7 -1 0 -11 -17 -8 12 19 10 1 3 5 1 -2 -5 -1 -4 -15 -17 -4 14 18 7 0 2 7 0 -6 -4 0 -5 -15 -15 0 18 16 6 -1 3 6 0 -6 -3 0 -8 -20 -14 6 19 13 0 1 5 3 -1 -5 0 0 -11 -19 -8 12 20 10 -1 1 5 2 -6 -7 -1 -3 -15 -17 -4 15 18 4 -2 1 7 0 -6 -3 0 -6 -16 -13 4 19 15 4 -2 5 5 -2 -6 -2 0 -10 -18 -10 9 18 9 0 0 4 1 -5 -6 2 -2 -15 -18 -4 15 17 6 -2 4 6 2 -7 -3 0 -9 -18 -16 5 21 15 4 1 3 5 -3 -5 -2 -3 -10 -17 -7 11 19 8 1 2 6 1 -5 -4 0 -3 -16 -17 -1 18 18 5 -3 3 6 -1 -5 -3 1 -9 -21 -12 8 19 11 2 0 6 2 -7 -6 0 -4 -14 -17 -4 15 17 7 1 3 5 -1 -6 -2 -1 -6 -19 -13 7 21 13 2 2 6 2 -3 -3 -2 -1 -15 -17 -6 15 19 4 -2 3 5 0 -7 -2 0 -8 -17 -13 5 19 15 1 -2 6 4 -5 -5 0 -1 -13 -19 -5 14 18 7 -1 2 7 -1 -5 -2 1 -6 -17 -16 4 21 12 0 0 5 4 -5 -4 -1 -2 -15 -18 -5 15 20 7 -2 2 6 2 -7 -4 0 -7 -19 -13 7 19 13 2 0 7 3 -3 -6 -1 -3 -15 -18 -2 14 17 6 -2 4 5 -1 -9 -3 1 -7 -17 -12 8 19 9 1 2 5 5 -6 -4 -1 -5 -15 -18 1 17 17 3 -1 4 6 -2 -6 -2 1 -12 -20 -8 12 18 9 -1 1 7 0 -6 -5 2 -6 -17 -14 6 19 15 1 -3 6 3 -3 -6 -1 -5 -16 -20 -4 15 20 6 -2 3 6 -1 -7 -2 1 -11 -19 -9 9 20 10 -2 2 6 3 -5 -5 1 -6 -19 -14 4 20 13 3 0 5 2 -4 -7 -1 -2 -15 -19 -3 18 18 8 -3 3 7 -3 -6 -2 0 -10 -18 -10 12 20 11 -3 0 5 1 -6 -3 0 -4 -18 -14 5 21 13 2 1 8 3 -6 -5 0 -3 -17 -17 -3 17 18 3 -1 5 6 -2 -6 -2 -2 -12 -20 -6 16 20 6 -1 3 6 1 -6 -2 -1 -11 -20 -10 10 20 10 0 1 8 2 -6 -3 1 -5 -17 -15 6 20 14 -1 1 6 3 -5 -6 -1 -3 -15 -18 1 17 17 1 -1 4 5 -5 -8 -1 -2 -14 -18 -5 16 18 4 -2 4 7 -2 -7 -2 1 -12 -19 -7 14 19 7 -4 2 6 -1 -6 -3 0 -9 -19 -12 11 20 11 -3 0 9 3 -5 -5 2 -5 -18 -14 8 21 11 2 0 8 2 -7 -4 2 -5 -17 -18 2 21 13 2 0 6 6 -4 -6 0 -2 -16 -19 1 19 19 3 -2 6 3 -4 -5 0 0 -15 -18 -2 16 17 5 -3 6 7 -3 -6 0 -1 -13 -19 -5 16 17 4 -2 3 4 -2 -6 -2 0 -13 -22 -4 16 18 7 -1 5 7 -1 -6 -2 1 -12 -21 -7 15 18 7 -1 2 6 1 -8 -2 1 -10 -20 -8 14 20 6 -2 2 8 2 -6 -5 2 -9 -21 -11 14 20 8 -2 3 4 1 -8 -3 2 -9 -22 -10 12 19 8 -4 3 8 0 -8 -5 0 -10 -20 -9 13 22 8 -1 1 6 1 -7 -1 1 -9 -19 -12 13 22 8 -3 3 6 1 -8 -3 0 -8 -19 -9 12 21 6 -3 3 6 0 -8 -2 2 -10 -19 -10 13 21 8 -2 4 6 -1 -9 -2 0 -11 -21 -8 14 20 7 -3 3 6 -2 -9 -1 2 -10 -20 -8 16 18 3 -4 5 7 0 -8 -1 2 -11 -20 -5 16 21 4 -3 4 6 -1 -7 -2 2 -12 -20 -2 19 18 3 -2 6 8 -2 -8 -2 -3 -13 -18 0 19 17 3 -1 6 4 -6 -7 0 0 -17 -20 -1 20 17 0 -2 7 6 -4 -5 2 -4 -17 -17 6 19 13 0 -1 7 3 -7 -5 3 -5 -18 -14 7 21 10 0 2 7 4 -6 -6 2 -7 -19 -12 11 22 9 -1 2 5 2 -7 -5 1 -11 -20 -9 16 20 7 -3 2 8 -2 -7 -3 -1 -13 -18 -4 16 15 5 -2 4 7 -3 -5 0 -2 -15 -20 0 19 16 -1 -3 5 5 -6 -6 2 -3 -17 -15 6 22 12 0 2 4 3 -8 -4 2 -8 -21 -13 14 20 9 -3 2 9 2 -8 -2 1 -9 -21 -7 16 21 5 -4 6 5 -3 -8 -2 2 -14 -20 -3 20 17 1 -3 8 5 -6 -8 0 -2 -18 -17 5 22 14 -2 0 8 3 -5 -4 0 -4 -20 -13 12 22 9 -3 2 9 1 -8 -1 2 -10 -21 -6 18 18 4 -4 6 7 -3 -8 -1 0 -16 -19 2 21 15 -2 -2 8 4 -7 -6 3 -5 -20 -16 11 21 9 -3 1 8 0 -9 -2 1 -12 -21 -8 15 18 3 -4 4 6 -2 -7 0 0 -16 -21 2 22 15 -1 -2 6 4 -8 -4 4 -5 -20 -15 11 22 8 -4 3 8 0 -8 -1 1 -10 -20 -5 17 20 5 -3 5 7 -6 -8 0 -2 -16 -20 4 22 13 -1 2 7 2 -8 -5 2 -7 -19 -9 14 20 8 -4 3 9 -2 -9 -2 1 -13 -21 -2 22 16 0 -3 7 6 -6 -5 2 -6 -20 -15 8 23 10 -4 2 9 0 -9 -2 4 -13 -21 -5 20 20 2 -3 7 6 -5 -7 2 -2 -18 -17 6 22 12 -2 1 8 0 -9 -4 3 -9 -21 -9 16 20 4 -3 5 7 -7 -7 2 -1 -17 -19 6 22 12 -2 -1 9 2 -8 -4 4 -9 -21 -8 16 22 4 -3 5 8 -5 -7 2 -2 -18 -20 3 23 13 -1 1 7 2 -9 -2 3 -8 -22 -7 15 21 3 -5 6 6 -4 -8 1 0 -16 -18 4 23 14 -3 0 10 2 -8 -2 3 -8 -22 -7 16 20 4 -5 6 6 -5 -7 3 -2 -18 -17 8 23 13 -5 1 7 0 -10 -1 4 -10 -22 -7 18 19 2 -3 6 5 -6 -5 3 -4 -20 -15 11 22 10 -4 3 8 0 -8 -2 2 -15 -23 0 21 16 -2 -2 8 4 -7 -4 3 -6 -21 -11 16 22 4 -5 5 8 -4 -9 0 1 -16 -21 5 23 12 -2 1 9 0 -8 -3 3 -11 -21 -9 18 18 0 -4 7 6 -7 -6 3 -4 -21 -15 13 23 9 -5 4 6 -2 -10 1 2 -15 -20 2 22 16 -4 -1 8 2 -9 -3 2 -8 -24 -9 18 21 3 -6 7 8 -6 -6 3 -3 -21 -17 13 23 7 -5 4 9 -4 -10 0 2 -14 -20 2 22 14 -5 -1 10 2 -10 -3 4 -8 -25 -9 18 21 2 -3 7 6 -7 -8 2 -1 -21 -14 14 24 6 -4 6 8 -4 -10 0 -1 -17 -19 7 25 12 -4 0 10 1 -9 -3 2 -11 -23 -4 20 18 -4 -2 10 5 -8 -5 3 -7 -24 -10 18 22 3 -5 5 9 -6 -9 2 -3 -20 -18 12 24 8 -6 4 8 -3 -10 1 1 -16 -21 4 24 11 -5 2 9 0 -10 -1 5 -13 -23 -2 22 15 -2 -2 10 4 -9 -6 4 -8 -23 -9 20 21 0 -5 7 6 -8 -8 3 -6 -21 -15 15 24 2 -7 5 8 -6 -10 1 -2 -19 -19 10 25 9 -6 3 10 -5 -10 -1 2 -17 -22 6 24 11 -5 -1 10 1 -12 -1 3 -14 -24 1 25 16 -3 -3 10 3 -11 -5 3 -11 -25 -4 23 19 -1 -2 9 2 -9 -6 3 -7 -24 -11 22 21 1 -4 9 7 -7 -8 3 -5 -22 -12 17 22 3 -5 6 9 -6 -8 0 -2 -20 -15 13 24 5 -6 6 9 -4 -9 0 -1 -20 -19 10 25 8 -6 4 9 -3 -12 1 1 -18 -20 7 22 9 -6 2 10 -3 -10 0 1 -17 -21 5 26 12 -6 1 10 -2 -12 0 4 -15 -23 1 26 12 -4 0 9 2 -12 -3 3 -15 -23 -1 25 14 -3 -1 12 1 -11 -3 4 -13 -22 -1 24 17 -7 -3 11 2 -11 -5 4 -10 -24 -4 24 18 -5 -4 11 3 -11 -6 3 -11 -24 -2 25 19 -3 -2 11 4 -11 -5 6 -11 -25 -5 24 18 -4 -4 10 3 -7 -6 7 -11 -24 -5 24 18 -5 -3 10 2 -11 -5 3 -11 -23 -5 23 18 -4 -2 11 6 -11 -4 4 -9 -26 -5 24 21 -2 -1 11 2 -10 -3 4 -9 -22 -5 24 17 -5 -2 11 3 -9 -4 3 -10 -23 -3 24 16 -7 -3 12 1 -12 -4 4 -12 -24 1 26 15 -4 -1 12 1 -12 -3 5 -15 -24 3 27 14 -5 0 14 1 -12 -2 5 -17 -22 5 28 13 -7 2 11 -1 -13 -2 5 -15 -22 7 29 9 -6 3 12 -3 -10 2 2 -18 -20 12 26 8 -8 5 10 -3 -11 3 -1 -21 -18 14 25 5 -8 7 9 -6 -11 2 -1 -22 -15 16 25 1 -6 6 8 -10 -9 3 -3 -26 -14 21 24 -2 -5 9 7 -10 -6 5 -5 -24 -7 24 22 -3 -7 11 5 -13 -7 6 -11 -25 -4 26 16 -6 -2 12 2 -12 -5 3 -14 -24 3 28 12 -7 2 13 -2 -13 -1 4 -18 -22 9 27 9 -10 3 12 -5 -13 1 1 -20 -17 15 27 3 -6 7 10 -7 -9 5 -1 -25 -13 21 25 -1 -6 11 5 -11 -7 5 -8 -24 -7 25 20 -4 -4 11 4 -11 -6 6 -13 -25 1 28 13 -8 0 13 0 -13 -1 4 -18 -22 7 27 8 -8 4 12 -4 -12 3 1 -21 -18 16 27 2 -9 9 12 -11 -11 5 -5 -25 -11 23 23 -3 -7 12 6 -12 -6 7 -11 -27 -2 28 16 -8 0 14 -1 -14 -1 5 -16 -25 10 29 8 -9 5 13 -5 -11 2 -1 -24 -17 17 26 0 -9 10 9 -10 -9 8 -3 -27 -7 25 21 -5 -5 13 5 -13 -2 7 -13 -26 3 27 14 -9 1 14 -2 -15 2 1 -19 -21 14 28 3 -9 7 11 -8 -12 6 -4 -25 -12 25 23 -6 -5 14 7 -15 -7 8 -11 -27 0 29 12 -11 -1 15 -2 -16 1 4 -21 -24 12 29 3 -9 9 11 -11 -12 6 -2 -26 -12 24 24 -5 -6 12 5 -14 -6 8 -12 -28 2 29 12 -12 0 14 -3 -14 2 4 -22 -20 15 28 4 -10 9 14 -12 -9 7 -5 -28 -9 27 21 -8 -4 15 3 -15 -3 7 -16 -25 6 32 9 -11 3 14 -7 -14 4 0 -23 -15 22 26 -4 -10 13 7 -13 -8 8 -8 -28 -2 31 15 -13 -1 15 -2 -14 2 4 -21 -22 15 29 2 -11 11 11 -11 -11 7 -5 -27 -8 28 21 -10 -4 15 2 -14 -2 7 -18 -26 10 33 5 -11 6 15 -8 -14 6 -3 -26 -13 24 24 -6 -4 15 5 -15 -7 6 -17 -28 7 33 10 -13 5 17 -6 -13 6 0 -25 -17 24 26 -6 -7 14 7 -14 -6 10 -10 -29 3 30 12 -11 2 17 -5 -15 2 1 -25 -18 22 28 -4 -9 13 7 -15 -5 8 -11 -27 3 33 12 -11 2 17 -4 -15 4 2 -25 -20 24 27 -6 -8 14 7 -14 -8 8 -13 -27 3 31 12 -14 3 16 -8 -15 5 4 -27 -18 23 26 -5 -6 15 7 -17 -7 8 -13 -27 5 32 10 -14 4 14 -10 -13 5 1 -27 -14 29 25 -7 -8 15 5 -19 -5 8 -16 -28 8 33 5 -14 7 15 -10 -13 8 -3 -30 -8 31 20 -11 -4 17 2 -18 1 8 -19 -25 16 32 1 -15 13 12 -13 -12 7 -8 -30 -4 33 15 -16 0 17 -4 -16 1 5 -25 -19 23 29 -5 -10 15 8 -16 -5 9 -12 -31 7 36 9 -14 6 15 -7 -17 6 1 -28 -12 29 22 -13 -4 18 5 -18 -1 8 -20 -25 15 34 1 -15 13 13 -14 -11 11 -7 -30 -1 34 13 -14 4 18 -4 -16 7 5 -27 -17 26 27 -10 -10 16 4 -18 -3 11 -18 -28 11 35 3 -13 9 15 -14 -11 10 -5 -32 -4 36 18 -15 0 18 -4 -19 7 5 -27 -18 26 27 -10 -10 19 6 -19 -4 12 -16 -28 12 34 2 -16 11 13 -16 -12 12 -5 -33 -3 34 15 -17 2 21 -5 -20 6 4 -29 -16 30 26 -12 -9 18 6 -19 -2 11 -20 -28 16 35 -1 -15 14 13 -14 -12 11 -9 -31 3 36 11 -17 4 17 -9 -18 9 3 -29 -11 34 22 -16 -4 20 0 -22 1 8 -25 -23 25 30 -8 -12 18 10 -20 -5 14 -16 -32 12 36 2 -18 12 16 -17 -12 11 -8 -33 0 40 11 -19 5 20 -8 -19 8 3 -32 -14 32 23 -13 -4 21 1 -21 1 8 -25 -24 25 32 -11 -13 19 7 -21 -5 13 -17 -30 15 37 -1 -17 14 15 -17 -11 14 -7 -32 3 37 7 -20 7 21 -12 -18 9 0 -31 -8 39 19 -20 0 22 -5 -22 6 7 -31 -17 33 27 -16 -8 23 3 -23 0 10 -24 -26 25 35 -10 -13 20 10 -22 -5 12 -19 -31 17 37 -4 -18 13 15 -22 -12 16 -12 -32 7 39 5 -18 10 20 -16 -17 13 -4 -34 -3 40 13 -21 4 22 -11 -20 8 3 -33 -11 38 20 -20 -3 24 -4 -23 6 6 -29 -19 34 26 -17 -8 23 1 -24 3 10 -25 -24 29 32 -13 -11 20 5 -22 -4 13 -23 -29 23 36 -8 -16 21 11 -23 -8 14 -15 -31 18 39 -4 -19 17 16 -19 -12 15 -14 -33 11 42 0 -21 13 18 -18 -14 16 -8 -32 4 42 5 -23 10 21 -16 -19 13 -5 -36 -3 41 10 -24 8 22 -14 -20 11 0 -37 -9 44 16 -21 3 23 -10 -24 11 4 -34 -11 40 20 -22 -1 28 -6 -24 8 6 -33 -15 40 23 -23 -4 26 -4 -24 7 8 -31 -16 38 25 -24 -5 26 -3 -26 4 10 -29 -20 34 29 -21 -8 25 -2 -27 3 12 -30 -21 34 30 -20 -9 27 0 -27 2 12 -27 -24 34 32 -21 -9 27 3 -26 4 12 -26 -23 32 33 -20 -11 26 4 -28 2 15 -25 -25 32 33 -19 -12 26 4 -27 1 15 -28 -24 34 34 -19 -12 27 3 -27 1 15 -26 -26 32 35 -19 -13 28 3 -29 1 14 -30 -25 35 32 -18 -12 28 4 -28 1 14 -28 -26 37 31 -21 -12 28 2 -28 2 13 -27 -24 36 31 -21 -10 30 0 -29 4 13 -30 -23 39 29 -22 -9 28 1 -27 5 10 -33 -19 41 28 -24 -5 30 -2 -27 7 10 -33 -16 42 24 -25 -2 31 -6 -29 8 8 -35 -13 45 19 -28 -3 30 -9 -27 12 5 -37 -8 46 16 -29 3 29 -15 -26 11 3 -36 -3 47 11 -29 9 27 -17 -23 17 -3 -38 5 46 5 -30 12 24 -19 -20 18 -5 -40 11 47 0 -28 19 23 -25 -15 19 -11 -39 17 48 -7 -27 23 18 -28 -12 20 -17 -34 24 43 -15 -23 27 14 -29 -6 19 -21 -30 31 38 -21 -17 31 8 -32 0 17 -29 -27 38 32 -24 -11 31 0 -32 3 12 -34 -18 44 24 -29 -5 32 -9 -30 11 8 -40 -8 47 14 -32 5 30 -16 -27 17 3 -38 1 51 5 -31 13 27 -23 -22 18 -5 -38 13 48 -6 -27 23 20 -30 -14 21 -17 -36 28 43 -16 -23 28 14 -34 -5 19 -26 -29 36 39 -25 -14 31 3 -33 6 13 -34 -20 43 27 -31 -4 34 -9 -31 13 8 -38 -5 51 12 -34 8 30 -21 -24 19 -5 -40 8 50 -2 -30 20 25 -26 -17 22 -13 -37 25 46 -14 -23 27 15 -34 -7 19 -24 -28 37 34 -26 -13 31 1 -35 5 14 -33 -16 46 20 -35 -1 35 -13 -30 14 5 -38 1 50 7 -34 14 29 -23 -21 19 -7 -38 19 49 -10 -27 27 18 -31 -11 20 -22 -32 36 40 -27 -17 34 4 -36 2 16 -33 -18 47 23 -34 -1 34 -9 -33 13 6 -39 1 53 4 -35 16 29 -25 -21 20 -10 -38 20 49 -14 -27 27 14 -34 -7 20 -24 -28 40 35 -28 -12 34 -2 -35 8 12 -35 -9 51 16 -37 5 35 -18 -27 19 -1 -41 12 51 -7 -31 22 24 -31 -15 20 -16 -32 33 41 -25 -19 33 3 -36 1 16 -32 -17 47 22 -36 -1 36 -14 -31 14 3 -39 7 53 -1 -32 19 25 -31 -18 19 -16 -34 29 42 -22 -21 32 8 -36 0 15 -30 -16 46 21 -35 0 36 -12 -32 13 1 -38 8 50 -3 -34 21 24 -30 -17 21 -16 -31 32 42 -26 -15 35 3 -35 1 14 -31 -15 48 19 -37 4 33 -17 -28 16 0 -36 13 50 -7 -30 26 23 -33 -12 20 -22 -28 37 35 -29 -11 38 -2 -35 7 11 -35 -3 52 8 -38 11 32 -22 -24 18 -8 -35 23 45 -16 -23 31 13 -36 -5 18 -27 -19 47 22 -35 -1 36 -10 -31 13 2 -36 9 50 -6 -31 22 22 -31 -14 20 -19 -26 38 35 -28 -13 35 -3 -34 8 9 -35 -2 50 7 -37 14 29 -27 -21 17 -10 -30 27 41 -23 -21 32 8 -36 0 13 -30 -12 49 14 -36 7 33 -20 -26 19 -4 -34 20 48 -16 -27 31 12 -35 -8 16 -26 -16 43 23 -34 0 33 -14 -32 11 1 -32 13 48 -10 -29 25 19 -32 -13 16 -20 -19 40 27 -32 -6 34 -11 -33 13 3 -33 11 48 -6 -31 23 19 -31 -12 18 -21 -24 40 30 -31 -9 34 -7 -32 9 5 -33 9 48 -5 -31 23 21 -30 -14 17 -19 -21 38 30 -29 -9 36 -8 -32 8 4 -32 7 48 -6 -30 21 21 -29 -14 17 -19 -21 39 28 -31 -7 32 -8 -32 7 3 -32 11 48 -8 -29 21 18 -30 -12 16 -19 -17 43 23 -33 -5 32 -10 -30 10 0 -31 16 45 -11 -29 24 14 -32 -8 13 -22 -14 45 19 -33 2 32 -16 -29 11 -3 -29 20 42 -17 -23 28 9 -34 -3 10 -25 -5 44 11 -32 7 28 -20 -24 15 -8 -26 29 37 -22 -18 31 3 -34 1 8 -26 3 47 2 -31 14 24 -25 -18 14 -15 -19 36 28 -26 -9 31 -6 -31 6 2 -28 13 42 -7 -26 21 16 -31 -12 14 -20 -10 43 19 -31 2 30 -16 -25 11 -5 -25 25 39 -20 -19 30 6 -31 -3 9 -25 0 44 4 -30 13 22 -24 -16 12 -15 -19 34 27 -27 -6 31 -7 -29 7 1 -26 14 41 -9 -24 24 14 -31 -8 11 -23 -7 42 12 -33 6 27 -20 -21 13 -10 -20 30 32 -23 -12 28 -3 -29 4 5 -24 10 42 -7 -26 21 14 -30 -11 10 -19 -10 39 15 -30 4 27 -17 -24 10 -7 -21 27 33 -22 -15 28 -1 -30 2 4 -26 10 42 -5 -27 21 15 -28 -12 11 -18 -7 40 15 -29 4 27 -17 -21 10 -11 -20 28 30 -22 -13 27 -1 -31 3 1 -25 12 39 -6 -24 21 12 -28 -11 10 -18 -6 39 9 -28 8 23 -20 -24 10 -10 -17 32 26 -26 -8 28 -5 -28 4 0 -22 18 38 -12 -21 25 8 -29 -7 5 -18 1 41 3 -28 12 21 -24 -16 9 -15 -10 36 19 -27 0 27 -15 -24 6 -6 -20 28 31 -18 -15 26 0 -27 1 1 -22 11 37 -6 -24 20 12 -27 -8 7 -17 2 39 5 -29 10 22 -21 -18 9 -13 -10 35 20 -26 -2 26 -13 -24 6 -7 -15 25 31 -21 -13 27 -2 -28 2 1 -19 14 36 -10 -21 21 9 -27 -8 6 -18 3 39 1 -27 11 17 -23 -15 9 -14 -8 36 15 -28 3 22 -17 -22 7 -8 -13 29 25 -22 -8 26 -6 -25 2 -2 -18 21 34 -16 -16 24 3 -27 -3 2 -18 8 35 -7 -23 18 12 -26 -10 5 -18 2 38 4 -25 12 18 -24 -17 6 -13 -5 35 15 -26 3 23 -16 -21 4 -9 -11 28 22 -23 -4 25 -9 -24 4 -4 -16 24 29 -19 -13 25 -2 -26 -2 0 -17 16 35 -12 -18 20 5 -26 -6 4 -16 8 35 -4 -22 16 14 -25 -11 5 -16 4 36 3 -24 11 18 -21 -13 4 -14 -4 36 10 -25 3 22 -17 -21 6 -11 -9 32 18 -24 -1 22 -10 -21 4 -9 -11 27 25 -21 -8 23 -9 -25 3 -2 -13 22 28 -17 -12 20 -1 -26 -1 -3 -15 18 34 -11 -17 20 4 -25 -4 0 -16 13 34 -8 -21 19 8 -25 -7 0 -16 8 36 -2 -21 15 13 -24 -12 4 -15 4 35 3 -23 12 13 -21 -12 4 -14 1 35 5 -25 9 19 -17 -16 5 -13 -2 32 9 -24 7 19 -17 -18 3 -9 -3 33 13 -23 1 21 -13 -19 3 -10 -7 32 16 -23 1 20 -14 -21 2 -8 -7 28 20 -21 -3 21 -8 -21 0 -7 -10 26 20 -17 -5 22 -6 -23 0 -4 -11 24 24 -19 -7 21 -7 -21 1 -4 -11 23 26 -18 -10 21 -4 -24 -2 -4 -12 22 26 -16 -11 20 -2 -23 -4 -2 -10 21 27 -16 -9 19 0 -24 -2 -2 -12 22 27 -14 -12 20 1 -24 -4 -3 -11 19 27 -14 -11 21 -1 -25 -5 0 -13 20 29 -13 -12 20 1 -24 -5 -1 -12 20 28 -14 -12 19 0 -23 -3 0 -11 18 28 -13 -14 20 2 -24 -3 0 -9 19 26 -13 -12 19 1 -23 -4 -2 -11 18 27 -13 -10 20 0 -21 -4 -4 -9 20 26 -12 -12 21 -2 -23 -3 -2 -11 21 25 -14 -11 21 -2 -25 -4 -4 -9 23 23 -15 -8 21 -4 -24 -2 -6 -9 22 24 -16 -7 19 -5 -23 0 -7 -9 26 21 -18 -5 20 -8 -23 -2 -6 -5 27 18 -19 -3 20 -9 -20 -2 -5 -4 27 15 -21 -2 19 -11 -20 0 -7 -4 30 15 -20 2 17 -13 -19 0 -8 -2 30 8 -19 3 18 -15 -16 0 -9 2 31 5 -23 9 16 -17 -15 1 -13 5 29 4 -22 9 13 -17 -12 2 -12 9 30 -1 -20 13 10 -20 -11 -1 -10 10 30 -8 -17 15 7 -22 -7 -1 -10 15 30 -9 -14 17 4 -22 -8 -2 -10 19 26 -12 -10 18 0 -22 -4 -5 -7 24 23 -15 -5 18 -5 -20 -3 -5 -5 25 17 -18 -3 19 -7 -21 -2 -9 1 29 12 -20 2 16 -13 -18 -1 -7 1 30 5 -20 8 14 -16 -13 0 -7 7 30 1 -20 12 10 -20 -12 -1 -8 12 27 -5 -17 15 7 -20 -9 -2 -10 18 27 -12 -12 16 0 -22 -6 -3 -9 21 22 -15 -8 19 -5 -21 -1 -6 -2 27 15 -18 -1 16 -11 -18 0 -9 3 29 9 -19 4 15 -16 -16 1 -9 5 27 2 -18 9 11 -19 -12 -2 -10 12 27 -5 -15 14 7 -19 -9 -2 -8 18 25 -13 -10 16 -1 -20 -5 -5 -2 24 18 -17 -3 18 -9 -18 -3 -6 -1 27 9 -18 3 14 -14 -17 0 -8 8 30 3 -20 8 10 -19 -14 -3 -10 11 28 -8 -14 15 5 -23 -7 -2 -5 20 22 -11 -8 18 -2 -21 -4 -6 -2 26 14 -18 1 17 -12 -18 -3 -7 3 29 7 -19 7 12 -18 -13 -2 -9 12 29 -4 -14 14 6 -20 -9 -3 -7 18 23 -11 -8 17 -1 -20 -5 -4 -3 25 16 -18 -1 16 -10 -20 -4 -7 3 29 7 -19 7 14 -17 -15 -3 -6 11 27 -6 -16 13 4 -21 -10 -4 -6 21 22 -12 -8 18 -3 -22 -7 -7 -1 27 12 -17 1 15 -10 -18 -2 -7 5 26 3 -19 9 10 -17 -13 -3 -7 15 25 -7 -14 14 2 -21 -9 -5 -4 23 19 -16 -4 17 -9 -18 -4 -9 3 29 8 -19 5 12 -15 -14 -3 -7 12 27 -4 -16 13 6 -18 -8 -4 -6 22 21 -14 -5 18 -5 -19 -5 -6 1 28 9 -19 2 14 -15 -16 -3 -8 11 26 -3 -16 12 8 -17 -13 -2 -4 19 20 -11 -8 16 -5 -21 -8 -7 1 26 11 -16 4 14 -12 -16 -4 -6 10 28 -1 -15 13 7 -18 -9 -4 -5 21 20 -15 -7 16 -3 -22 -4 -6 3 27 7 -16 3 15 -15 -18 -4 -8 12 26 -6 -13 13 4 -18 -8 -4 -4 23 19 -16 -5 16 -6 -20 -5 -4 7 26 6 -18 7 12 -15 -12 -3 -5 15 23 -8 -10 15 1 -20 -9 -5 -2 24 14 -15 0 14 -10 -17 -5 -6 9 28 0 -15 9 9 -16 -12 -5 -5 19 21 -13 -8 17 -4 -19 -6 -6 4 26 5 -16 5 11 -14 -14 -4 -5 13 23 -6 -12 14 1 -18 -6 -6 -2 23 16 -14 -1 16 -10 -17 -5 -6 7 26 -1 -17 11 6 -18 -12 -4 -5 20 19 -13 -6 15 -5 -17 -7 -5 6 26 6 -15 7 10 -15 -13 -3 -7 16 21 -9 -9 15 0 -20 -8 -6 3 23 10 -18 3 14 -12 -14 -5 -6 15 24 -6 -13 15 1 -19 -10 -3 1 23 14 -16 0 14 -11 -17 -5 -7 13 25 -4 -13 12 7 -18 -10 -4 -1 21 14 -15 -3 15 -9 -19 -6 -8 9 25 0 -12 9 9 -18 -10 -6 -1 20 16 -12 -4 16 -7 -18 -6 -6 8 26 2 -16 10 7 -16 -13 -6 -3 21 19 -11 -4 15 -3 -17 -6 -5 7 28 3 -16 8 9 -16 -13 -4 -3 20 20 -12 -5 14 -5 -18 -8 -6 8 26 2 -17 8 9 -16 -12 -4 -2 20 19 -10 -7 16 -6 -18 -6 -5 6 27 3 -17 9 9 -15 -11 -6 -3 19 18 -13 -7 15 -7 -18 -6 -6 8 24 0 -16 10 6 -18 -12 -6 0 21 17 -13 -5 15 -6 -18 -8 -6 9 26 -1 -13 10 5 -19 -13 -3 0 22 14 -14 -3 14 -8 -17 -7 -6 12 24 -4 -12 12 4 -19 -11 -5 2 23 11 -13 0 15 -11 -17 -6 -5 16 22 -8 -13 13 1 -19 -10 -7 5 25 8 -17 4 11 -13 -16 -4 -3 17 20 -11 -7 14 -4 -19 -7 -7 7 26 2 -16 9 11 -16 -14 -6 -1 22 17 -12 -3 14 -7 -18 -6 -6 10 24 -3 -14 10 4 -19 -11 -7 2 25 13 -13 1 13 -13 -17 -6 -4 14 21 -7 -11 12 0 -18 -9 -4 5 25 6 -16 6 9 -14 -13 -3 0 18 18 -13 -6 15 -7 -19 -7 -6 10 23 -3 -13 8 5 -18 -12 -6 1 22 10 -14 2 14 -12 -16 -6 -3 16 22 -9 -10 15 -1 -18 -8 -4 7 25 2 -16 6 7 -16 -14 -7 -1 22 18 -14 -2 13 -8 -16 -8 -5 14 24 -6 -12 13 2 -18 -9 -5 5 26 7 -15 6 12 -15 -15 -6 -1 20 17 -14 -4 14 -6 -16 -7 -3 13 22 -2 -12 10 4 -18 -10 -5 4 25 9 -13 5 11 -14 -16 -6 -1 19 18 -11 -3 12 -6 -18 -9 -6 13 24 -3 -14 12 3 -17 -11 -7 5 23 9 -13 3 9 -14 -13 -6 -1 21 18 -13 -3 15 -4 -17 -8 -6 13 23 -4 -13 11 1 -19 -10 -5 5 24 5 -13 6 11 -15 -14 -6 -1 21 14 -13 -4 14 -5 -17 -7 -4 15 21 -6 -11 12 1 -18 -9 -4 6 24 3 -14 8 9 -15 -12 -5 3 23 12 -14 -3 13 -11 -16 -6 -2 17 20 -10 -8 13 -3 -19 -9 -6 11 22 -1 -12 11 4 -18 -13 -4 4 24 9 -15 5 10 -13 -14 -6 1 21 16 -11 -1 14 -7 -16 -8 -6 13 22 -6 -9 11 0 -19 -9 -6 9 25 2 -15 9 6 -16 -11 -4 3 25 11 -15 3 11 -11 -16 -7 -1 19 16 -12 -3 13 -7 -17 -9 -6 16 24 -7 -10 12 -1 -19 -10 -3 10 25 3 -15 9 6 -16 -13 -7 5 24 10 -17 4 9 -13 -14 -7 0 20 16 -12 -4 13 -8 -16 -8 -2 16 23 -8 -8 13 -2 -17 -10 -6 11 25 -3 -12 11 4 -16 -15 -6 6 24 4 -15 6 9 -14 -15 -6 3 21 13 -14 2 11 -12 -18 -9 -1 19 17 -11 -4 13 -7 -17 -8 -2 14 23 -6 -8 12 -2 -17 -11 -3 10 23 -1 -12 11 5 -17 -11 -5 7 24 3 -16 4 7 -14 -13 -7 3 21 10 -13 2 12 -11 -14 -7 -1 19 18 -12 -3 12 -8 -19 -7 -2 17 21 -9 -8 12 -2 -19 -11 -4 12 24 -5 -11 10 3 -17 -12 -4 8 25 1 -14 10 5 -17 -14 -5 6 24 4 -15 7 7 -16 -17 -7 2 22 12 -15 0 11 -11 -16 -9 1 22 17 -12 -4 12 -8 -17 -9 -1 18 21 -12 -7 12 -3 -17 -9 -5 16 20 -7 -8 11 -1 -16 -10 -5 13 23 -4 -13 8 4 -17 -12 -8 10 23 2 -13 7 6 -16 -14 -5 8 25 6 -15 6 11 -15 -15 -7 4 23 8 -13 2 11 -11 -15 -8 1 23 12 -15 -1 13 -9 -17 -8 1 20 15 -11 -3 12 -7 -19 -8 0 18 17 -10 -6 11 -3 -17 -10 -2 17 22 -8 -9 13 -2 -17 -10 -2 13 22 -4 -11 10 0 -20 -10 -5 11 22 -3 -12 11 4 -17 -13 -5 10 23 -1 -13 7 7 -16 -14 -3 8 24 3 -16 6 7 -15 -15 -6 6 24 5 -15 3 10 -14 -13 -8 6 25 8 -15 3 10 -13 -15 -8 4 23 10 -15 2 11 -12 -17 -9 3 22 13 -14 1 14 -10 -15 -8 1 21 13 -14 -1 12 -11 -19 -9 1 20 15 -13 -1 12 -8 -19 -8 1 22 16 -13 -2 12 -6 -16 -11 1 20 18 -10 -4 13 -4 -18 -11 -2 19 20 -12 -8 14 -4 -18 -10 -2 18 19 -11 -7 12 -5 -17 -10 0 17 19 -9 -9 12 -3 -16 -12 -2 15 19 -7 -8 12 -3 -18 -9 -2 17 19 -10 -8 13 -1 -17 -11 -3 16 19 -8 -8 13 0 -18 -11 -3 16 22 -7 -6 13 -2 -18 -12 -3 15 21 -8 -11 10 -1 -17 -13 -3 18 20 -5 -9 13 -2 -18 -11 -3 17 20 -6 -9 11 0 -19 -15 -1 15 22 -8 -10 12 -1 -18 -13 -2 17 21 -8 -10 12 -3 -17 -11 -2 17 21 -8 -8 11 -1 -20 -12 -2 17 20 -8 -7 13 0 -16 -10 1 19 19 -10 -8 11 -3 -18 -9 -2 19 18 -8 -7 13 -3 -18 -11 -1 18 18 -10 -5 12 -5 -16 -12 -2 19 16 -12 -3 15 -7 -18 -10 1 20 16 -13 -3 13 -8 -17 -10 0 19 15 -12 -2 12 -8 -17 -8 3 22 14 -12 -2 11 -9 -18 -8 2 23 11 -14 1 11 -12 -16 -8 7 24 9 -13 3 12 -12 -15 -8 5 24 6 -16 4 11 -14 -15 -7 9 24 5 -15 4 9 -14 -16 -5 9 25 0 -13 8 7 -15 -15 -6 11 23 -1 -14 9 5 -16 -14 -5 13 23 -3 -10 10 2 -17 -13 -4 12 21 -7 -11 10 2 -17 -10 -4 18 20 -8 -7 14 -3 -19 -10 -2 17 19 -12 -5 13 -4 -18 -10 0 21 18 -13 -3 12 -8 -17 -8 2 22 14 -13 1 12 -10 -17 -9 4 25 11 -13 3 12 -13 -16 -8 9 23 5 -15 6 8 -14 -16 -6 11 24 1 -14 9 8 -16 -14 -5 11 23 -3 -12 10 2 -18 -13 -4 14 22 -5 -9 13 -1 -19 -12 -3 19 17 -11 -7 12 -4 -19 -10 3 21 17 -13 -1 12 -8 -19 -10 1 23 12 -14 2 12 -10 -15 -9 7 24 7 -14 6 8 -14 -16 -6 11 24 0 -14 6 5 -17 -17 -6 12 22 -4 -12 10 1 -16 -13 -2 18 18 -8 -9 11 0 -17 -13 2 19 17 -14 -6 13 -5 -17 -11 2 22 13 -15 0 11 -11 -19 -8 8 23 7 -16 5 9 -13 -16 -7 10 26 1 -14 8 4 -16 -14 -4 14 24 -7 -10 11 2 -16 -15 -1 22 21 -9 -7 12 -4 -18 -11 1 21 14 -13 -4 15 -6 -17 -9 5 23 7 -13 3 10 -14 -18 -7 9 24 1 -14 8 5 -16 -13 -4 15 24 -4 -11 11 -2 -19 -15 -3 20 16 -11 -6 13 -5 -16 -11 1 22 14 -14 1 12 -8 -18 -9 6 25 6 -13 5 6 -13 -17 -5 10 23 0 -13 8 4 -18 -15 -4 16 21 -6 -10 12 -1 -18 -12 -1 23 16 -11 -2 12 -7 -19 -10 5 24 8 -17 2 11 -12 -20 -7 11 25 -1 -13 8 5 -15 -14 -3 15 22 -8 -10 12 -1 -19 -12 0 20 16 -11 -3 13 -5 -19 -9 5 24 9 -17 2 10 -12 -15 -7 11 24 -2 -14 8 5 -16 -15 -3 17 21 -9 -10 13 -3 -18 -13 2 22 13 -12 -1 14 -8 -18 -11 8 23 6 -14 5 7 -14 -17 -7 13 23 -2 -14 10 2 -17 -13 -3 20 19 -13 -7 13 -4 -18 -12 5 23 12 -15 1 11 -10 -17 -9 10 24 1 -14 7 7 -15 -16 -5 16 22 -7 -10 12 -1 -17 -12 2 21 16 -13 -4 12 -9 -20 -10 7 25 6 -14 8 9 -13 -16 -6 14 22 -5 -11 11 2 -18 -14 -1 21 16 -12 -6 13 -5 -20 -8 7 23 7 -16 5 9 -15 -18 -6 13 24 -3 -15 10 3 -16 -15 0 21 17 -11 -5 13 -5 -18 -10 5 23 8 -14 4 11 -12 -16 -8 13 21 -3 -13 10 4 -18 -16 -1 20 20 -10 -4 12 -4 -17 -11 5 25 8 -14 4 10 -13 -18 -8 13 24 -3 -13 10 4 -18 -14 -1 21 18 -12 -6 12 -7 -18 -10 7 23 5 -14 3 10 -13 -17 -6 15 23 -5 -11 9 2 -16 -14 0 22 15 -13 -4 12 -8 -21 -9 7 26 4 -15 6 9 -14 -16 -4 18 20 -8 -10 13 -3 -19 -13 2 22 12 -11 -1 11 -9 -18 -8 13 27 -1 -14 9 6 -17 -16 -2 18 19 -10 -5 13 -2 -19 -10 6 25 8 -14 3 8 -13 -17 -4 14 23 -6 -11 11 3 -20 -14 1 22 13 -14 -3 12 -8 -19 -9 9 22 -1 -15 10 5 -17 -16 -3 19 18 -9 -7 13 -2 -19 -13 5 23 8 -15 5 10 -12 -17 -5 14 23 -6 -11 14 2 -17 -13 0 23 14 -14 0 12 -10 -18 -9 13 24 1 -15 8 4 -17 -18 -1 20 16 -10 -5 12 -6 -18 -13 6 25 5 -16 6 7 -15 -17 -6 16 20 -7 -9 14 0 -19 -15 4 24 9 -15 0 11 -10 -18 -6 15 22 -4 -12 11 2 -18 -14 1 25 12 -14 -1 12 -10 -18 -8 15 22 -3 -11 11 4 -19 -15 1 23 15 -14 -2 12 -8 -19 -9 10 25 0 -13 11 6 -15 -15 -3 21 19 -13 -5 13 -4 -21 -11 8 26 5 -14 7 9 -17 -16 -4 19 20 -9 -8 12 -5 -20 -13 8 26 5 -15 5 7 -14 -17 -4 18 20 -9 -9 13 -3 -19 -14 5 25 8 -14 4 11 -13 -20 -5 18 21 -9 -10 12 -2 -21 -13 4 25 10 -15 3 11 -13 -20 -5 17 22 -6 -10 13 0 -18 -14 4 26 7 -17 3 10 -14 -18 -6 14 23 -7 -10 13 0 -19 -15 5 27 9 -15 2 9 -12 -20 -6 18 22 -7 -11 12 0 -18 -15 5 26 6 -15 2 9 -12 -18 -6 18 23 -8 -8 12 -2 -18 -13 6 25 6 -17 4 10 -12 -17 -4 20 21 -9 -10 14 -1 -19 -12 6 25 6 -15 4 10 -13 -21 -4 20 20 -11 -6 13 -3 -19 -12 8 24 3 -17 8 8 -15 -16 -3 21 19 -11 -5 13 -5 -21 -11 11 25 1 -14 8 7 -18 -17 0 23 13 -13 -4 14 -8 -19 -12 14 24 -4 -15 10 4 -18 -16 1 26 13 -14 1 14 -9 -20 -7 17 24 -7 -10 12 1 -19 -15 6 26 8 -14 4 10 -14 -19 -5 21 22 -9 -6 13 -1 -19 -13 11 26 3 -17 8 7 -14 -19 -1 23 19 -12 -3 14 -6 -20 -9 14 26 -1 -13 11 5 -19 -16 1 24 12 -15 -2 12 -11 -18 -8 15 25 -6 -12 11 1 -18 -14 6 26 7 -15 3 12 -15 -18 -3 23 20 -13 -7 13 -5 -19 -13 12 26 1 -13 10 7 -18 -19 0 25 14 -15 -1 14 -9 -20 -7 16 21 -6 -10 14 -1 -19 -15 5 25 6 -18 6 11 -15 -20 -3 22 19 -11 -6 15 -4 -20 -12 12 25 -1 -15 11 5 -17 -17 1 26 11 -17 0 13 -11 -19 -7 19 23 -10 -10 14 -2 -20 -14 8 24 3 -14 7 7 -15 -20 -2 21 15 -17 -3 13 -6 -21 -9 17 23 -6 -11 11 2 -18 -16 6 25 7 -16 4 10 -15 -19 -3 21 19 -12 -6 14 -6 -21 -11 14 23 -3 -14 11 5 -19 -16 3 25 11 -18 3 10 -13 -21 -5 21 20 -13 -6 13 -5 -21 -12 14 27 -1 -14 9 4 -17 -18 3 25 9 -17 3 13 -12 -20 -5 22 22 -11 -8 14 -4 -21 -12 15 25 -2 -16 10 6 -18 -17 4 25 12 -16 1 13 -11 -21 -4 21 21 -11 -7 14 -4 -22 -11 13 25 -2 -11 10 4 -18 -16 4 26 9 -15 3 12 -13 -22 -3 24 20 343 646 847 865 745 520 229 -108 -459 -707 -805 -798 -669 -412 -74 274 532 697 786 726 518 243 -47 -318 -561 -727 -731 -608 -421 -161 144 434 629 684 652 538 297 7 -260 -462 -588 -654 -602 -411 -178 59 301 509 632 620 487 318 96 -174 -400 -533 -566 -526 -428 -227 27 233 399 519 563 505 326 111 -84 -291 -464 -535 -498 -380 -235 -57 169 353 442 473 447 353 174 -52 -227 -359 -461 -480 -398 -234 -54 96 259 401 439 397 310 192 35 -161 -318 -385 -407 -384 -278 -107 83 219 309 388 395 300 175 42 -90 -226 -352 -377 -328 -263 -154 3 174 297 332 335 312 205 53 -83 -183 -256 -326 -333 -245 -139 -35 92 224 316 325 264 204 106 -41 -169 -245 -265 -271 -256 -162 -30 67 154 239 295 287 195 98 12 -107 -216 -266 -253 -203 -158 -80 50 145 192 227 244 223 130 7 -71 -146 -228 -256 -218 -138 -61 0 99 188 208 199 177 144 68 -54 -138 -169 -210 -221 -171 -79 21 74 126 198 206 158 109 63 4 -91 -169 -179 -170 -166 -115 -27 74 129 144 173 179 117 45 -11 -49 -104 -171 -174 -128 -102 -60 16 105 160 149 136 135 75 -8 -66 -92 -109 -146 -152 -91 -38 -5 46 115 163 147 99 80 35 -44 -103 -120 -108 -109 -115 -57 12 41 70 111 147 134 67 25 -2 -65 -121 -130 -101 -67 -64 -28 47 77 80 94 114 107 42 -21 -39 -71 -120 -125 -85 -33 -14 1 62 98 86 74 75 70 20 -51 -69 -74 -105 -108 -68 -6 30 32 65 102 80 50 34 34 3 -63 -89 -69 -78 -82 -48 14 61 57 59 90 75 27 1 -3 -14 -58 -92 -64 -50 -53 -29 24 75 74 54 69 62 12 -25 -33 -28 -49 -83 -58 -24 -22 -10 30 78 84 46 38 41 -1 -45 -55 -35 -34 -63 -50 -2 8 7 32 69 84 41 12 20 -11 -54 -64 -42 -19 -37 -39 10 30 19 28 54 72 37 -7 -4 -18 -57 -68 -44 -8 -10 -22 16 44 30 21 38 55 32 -22 -26 -18 -50 -65 -43 -3 16 -4 16 50 36 14 19 37 26 -25 -38 -20 -37 -55 -37 5 31 13 13 48 38 9 -1 15 19 -23 -50 -24 -25 -42 -31 9 44 29 13 42 36 2 -12 -2 12 -16 -49 -25 -10 -29 -23 10 48 38 10 26 33 -3 -26 -15 4 -9 -44 -25 2 -13 -18 9 48 45 9 11 25 -6 -33 -28 -2 -2 -32 -24 10 1 -10 7 42 47 7 -1 18 -7 -36 -35 -5 9 -22 -23 15 13 -7 1 34 45 8 -14 9 -5 -37 -36 -8 14 -9 -18 15 23 -3 -3 25 41 11 -22 -2 -1 -34 -36 -10 21 6 -15 15 28 -1 -8 12 32 11 -26 -10 0 -28 -35 -11 25 15 -9 11 29 2 -13 3 29 12 -26 -13 2 -23 -35 -10 26 24 -7 7 27 2 -19 -4 21 14 -26 -19 3 -15 -29 -9 28 30 -4 3 25 3 -22 -15 16 16 -22 -21 6 -7 -24 -9 25 36 0 -3 22 4 -25 -19 9 18 -18 -22 11 0 -21 -13 24 36 1 -7 17 5 -27 -22 8 22 -13 -22 11 6 -16 -10 19 39 2 -13 13 4 -25 -26 4 23 -8 -22 12 11 -15 -13 18 39 2 -19 9 4 -28 -27 4 26 -2 -20 13 13 -13 -14 14 35 3 -20 7 5 -27 -28 2 28 3 -19 12 18 -15 -18 11 35 3 -21 2 6 -24 -27 4 28 6 -18 11 18 -12 -18 8 32 3 -22 1 5 -22 -26 3 31 7 -17 11 16 -13 -21 7 29 4 -23 2 8 -20 -26 5 31 9 -16 10 16 -15 -21 3 30 3 -23 3 9 -19 -24 7 32 11 -18 10 14 -16 -21 3 30 3 -23 5 10 -19 -21 6 33 10 -17 7 15 -17 -24 4 27 5 -23 4 12 -16 -22 7 33 7 -19 7 14 -19 -26 6 29 3 -21 5 13 -17 -20 10 34 4 -20 8 10 -20 -26 6 29 -1 -23 9 11 -19 -19 10 33 4 -19 11 9 -24 -23 8 28 -2 -19 9 9 -21 -19 14 34 -1 -20 12 5 -24 -24 10 29 -4 -19 14 8 -21 -17 15 32 -3 -17 12 4 -25 -22 13 30 -7 -16 15 5 -21 -16 16 30 -11 -16 14 1 -26 -18 21 27 -10 -13 18 2 -25 -15 22 27 -14 -14 16 -1 -29 -13 22 25 -13 -10 18 1 -25 -11 25 23 -16 -11 16 -5 -26 -11 26 23 -17 -4 19 -3 -27 -9 29 20 -20 -6 18 -7 -29 -5 31 17 -19 -1 20 -10 -27 -1 29 13 -20 1 16 -14 -24 2 32 12 -21 5 16 -16 -27 3 31 6 -22 5 13 -17 -25 7 34 4 -20 10 11 -20 -24 9 31 -1 -21 12 10 -20 -22 15 33 -5 -18 14 7 -23 -20 17 30 -10 -18 17 1 -24 -15 21 28 -13 -14 14 0 -28 -14 23 26 -19 -10 18 -2 -26 -10 29 22 -19 -7 20 -7 -31 -8 29 17 -21 -5 19 -11 -27 -3 33 13 -24 2 16 -14 -28 3 33 9 -22 5 14 -16 -26 7 34 2 -22 10 11 -20 -22 11 34 -3 -18 14 9 -23 -20 16 32 -8 -17 14 5 -26 -16 21 29 -12 -15 18 0 -28 -13 26 25 -17 -11 19 -4 -28 -9 29 19 -20 -4 18 -9 -29 -3 32 14 -22 0 18 -14 -27 3 37 9 -23 6 17 -19 -26 8 35 1 -23 11 12 -19 -24 11 34 -5 -20 15 8 -26 -18 20 32 -12 -15 18 1 -28 -15 23 26 -16 -11 19 -4 -28 -10 32 21 -21 -6 18 -9 -27 -6 34 14 -25 3 20 -13 -28 1 35 7 -24 6 14 -21 -25 11 35 -1 -21 12 9 -24 -21 18 33 -9 -18 16 5 -25 -17 22 30 -15 -13 19 -1 -28 -13 28 22 -21 -6 18 -7 -28 -6 33 15 -23 0 18 -14 -28 3 38 5 -24 7 15 -21 -25 12 33 -4 -21 13 10 -23 -21 20 30 -12 -17 16 3 -27 -15 25 27 -18 -10 19 -3 -30 -10 32 21 -23 -2 19 -10 -29 -2 36 9 -24 4 18 -17 -28 8 37 -1 -22 12 12 -25 -24 20 34 -10 -19 16 4 -29 -16 25 25 -18 -12 20 -3 -30 -9 33 19 -23 -4 20 -11 -30 1 37 7 -27 5 16 -17 -26 9 35 0 -23 12 12 -23 -21 20 33 -11 -19 18 5 -29 -17 26 27 -19 -11 20 -5 -31 -8 34 16 -25 -1 18 -13 -31 3 38 6 -23 9 16 -21 -27 14 35 -6 -21 15 9 -26 -21 23 30 -15 -14 19 -1 -30 -12 31 22 -23 -5 21 -9 -32 -3 36 8 -25 5 15 -19 -27 9 37 -3 -24 15 9 -26 -24 22 33 -15 -18 20 3 -30 -14 30 23 -21 -7 21 -9 -30 -5 37 11 -25 5 19 -17 -26 9 38 1 -25 15 14 -24 -23 21 33 -14 -18 19 3 -31 -16 32 23 -23 -6 20 -8 -32 -3 37 11 -27 4 20 -18 -28 12 36 -4 -25 15 11 -25 -24 23 33 -17 -16 21 3 -30 -14 32 22 -25 -6 20 -10 -31 0 39 7 -29 6 18 -21 -30 15 38 -7 -23 15 7 -28 -18 26 30 -21 -12 20 -3 -31 -7 35 17 -26 -1 20 -15 -31 6 38 3 -27 12 15 -25 -27 21 34 -12 -19 20 3 -32 -16 32 24 -24 -6 23 -9 -31 -1 38 8 -28 7 18 -21 -29 14 39 -7 -23 18 9 -27 -22 29 30 -21 -13 23 -3 -31 -8 36 17 -28 2 23 -16 -32 7 38 -2 -25 14 14 -25 -23 23 35 -17 -15 22 2 -33 -9 36 20 -29 -3 23 -11 -32 5 40 2 -30 12 16 -25 -26 20 35 -15 -19 20 4 -31 -15 34 23 -25 -5 23 -10 -32 3 43 5 -28 10 18 -24 -30 17 37 -13 -22 21 5 -30 -18 31 25 -24 -7 24 -10 -34 1 42 6 -26 10 18 -22 -29 17 39 -13 -22 19 8 -32 -17 34 24 -25 -7 23 -10 -33 0 40 7 -29 9 20 -22 -31 18 38 -13 -20 22 7 -32 -18 34 26 -25 -7 25 -8 -34 1 41 3 -30 10 17 -23 -28 20 37 -14 -21 22 4 -32 -14 36 23 -27 -6 23 -12 -34 5 42 3 -29 13 17 -27 -26 27 35 -20 -19 24 3 -36 -13 41 18 -29 0 24 -15 -34 9 42 -4 -28 17 12 -28 -26 29 34 -23 -14 24 -1 -35 -6 40 13 -31 3 21 -18 -34 16 41 -10 -26 19 9 -31 -19 34 28 -26 -9 26 -8 -34 1 42 3 -32 11 19 -24 -27 24 37 -16 -21 24 4 -35 -12 39 19 -30 -3 26 -14 -33 8 44 -4 -28 17 17 -29 -25 30 34 -26 -13 25 -5 -34 -4 43 9 -29 8 21 -21 -31 19 39 -15 -23 22 7 -34 -17 38 23 -30 -4 25 -14 -38 8 43 -3 -30 17 17 -27 -26 30 32 -24 -14 25 -3 -38 -3 43 9 -33 6 22 -24 -32 21 40 -14 -24 22 8 -34 -13 39 20 -30 -3 24 -14 -34 10 43 -7 -29 16 14 -33 -24 33 31 -28 -10 27 -7 -38 -1 46 6 -31 10 20 -27 -30 27 37 -20 -20 29 2 -37 -11 42 16 -33 3 24 -21 -34 17 44 -12 -25 22 9 -34 -18 39 26 -32 -4 26 -12 -38 8 46 -5 -29 17 15 -32 -25 33 32 -27 -11 26 -6 -38 -1 47 5 -32 11 22 -29 -31 28 38 -23 -19 27 2 -39 -8 46 13 -34 6 23 -23 -35 22 43 -17 -24 24 6 -39 -14 44 17 -34 0 28 -18 -37 14 44 -13 -27 22 12 -35 -20 41 25 -32 -5 28 -14 -38 11 46 -6 -29 18 16 -33 -23 37 30 -30 -11 28 -7 -38 6 50 -1 -33 16 18 -30 -27 34 34 -28 -14 28 -4 -41 1 46 3 -34 14 21 -28 -29 31 38 -26 -16 29 -1 -39 -3 46 5 -35 10 23 -27 -30 29 39 -24 -21 27 1 -39 -8 47 8 -36 8 23 -26 -33 27 40 -23 -23 26 2 -40 -9 47 12 -35 7 24 -24 -36 24 42 -22 -23 24 4 -39 -10 47 13 -36 5 24 -22 -35 25 45 -20 -23 26 5 -40 -12 45 13 -37 4 25 -23 -36 25 44 -21 -26 25 7 -41 -10 49 13 -38 4 24 -23 -37 25 43 -21 -24 26 6 -41 -10 46 13 -37 6 25 -23 -37 25 43 -24 -23 28 2 -40 -10 48 10 -36 8 26 -24 -35 26 41 -24 -23 29 3 -42 -5 49 8 -40 9 26 -26 -35 29 41 -27 -21 29 0 -43 -4 51 6 -39 12 24 -30 -32 33 39 -29 -16 32 -4 -42 0 52 1 -36 15 21 -31 -32 36 36 -32 -12 31 -5 -44 7 52 -3 -36 20 20 -36 -28 41 30 -33 -9 33 -10 -44 10 51 -10 -35 24 16 -38 -24 46 28 -38 -4 33 -16 -43 17 50 -17 -30 26 11 -42 -15 50 18 -38 1 30 -19 -39 22 47 -24 -25 31 8 -45 -10 51 11 -39 9 30 -29 -36 34 42 -27 -20 33 -1 -45 -2 52 0 -40 16 24 -35 -31 40 39 -36 -13 31 -8 -45 9 54 -8 -33 23 18 -39 -24 45 27 -41 -5 32 -15 -44 19 50 -19 -31 26 10 -43 -14 51 18 -41 6 29 -25 -41 30 46 -29 -21 33 2 -45 -2 54 2 -42 14 24 -33 -32 41 35 -36 -13 34 -9 -46 9 56 -10 -36 22 18 -39 -22 49 24 -42 -3 34 -19 -43 23 50 -24 -31 30 9 -45 -10 54 8 -44 11 30 -28 -39 37 42 -35 -17 33 -5 -50 7 57 -8 -38 21 21 -38 -26 48 28 -40 -4 35 -16 -44 23 50 -22 -34 29 11 -47 -10 56 10 -44 10 30 -27 -37 37 42 -34 -18 36 -5 -49 6 57 -8 -41 20 20 -41 -26 50 26 -43 -5 35 -19 -46 25 51 -25 -30 32 7 -47 -9 57 5 -44 13 27 -34 -34 42 38 -40 -12 37 -8 -48 11 55 -13 -40 27 16 -43 -19 54 19 -46 5 34 -25 -43 32 47 -33 -23 34 0 -49 1 58 -5 -43 20 24 -39 -28 51 29 -44 -5 36 -18 -46 23 53 -25 -31 32 7 -49 -8 61 3 -45 14 29 -36 -33 44 37 -41 -11 36 -11 -48 18 54 -21 -36 30 13 -46 -15 59 12 -48 7 33 -31 -39 42 41 -37 -17 36 -7 -51 12 59 -14 -38 27 17 -46 -20 58 16 -49 7 35 -27 -43 36 44 -38 -21 38 -3 -52 8 62 -13 -39 24 20 -45 -22 57 20 -47 2 36 -26 -43 36 46 -36 -23 37 -4 -51 7 59 -10 -44 25 20 -43 -25 54 21 -47 2 37 -26 -44 37 48 -37 -23 37 0 -53 7 62 -13 -44 25 22 -44 -23 57 20 -49 2 37 -24 -45 39 48 -39 -21 39 -1 -54 10 62 -15 -42 27 20 -46 -18 59 15 -49 6 35 -28 -43 42 43 -41 -19 39 -7 -53 16 62 -19 -39 31 17 -51 -16 62 9 -50 13 34 -34 -39 47 38 -45 -14 40 -9 -52 22 60 -28 -36 33 13 -50 -8 65 3 -47 16 29 -39 -33 54 31 -49 -7 41 -19 -51 30 55 -36 -30 38 7 -55 1 62 -8 -45 24 24 -46 -24 59 22 -51 2 38 -27 -46 39 47 -41 -21 39 -8 -55 13 63 -20 -40 31 17 -52 -14 65 7 -52 13 36 -37 -38 52 35 -50 -10 42 -17 -53 29 56 -34 -32 38 6 -55 0 66 -7 -48 24 27 -46 -25 62 19 -51 4 41 -31 -45 42 44 -44 -19 43 -7 -57 20 63 -25 -39 36 14 -54 -7 68 1 -51 18 31 -41 -32 58 29 -52 -3 41 -23 -50 38 52 -41 -25 43 -2 -55 13 65 -22 -43 33 20 -52 -13 65 7 -52 16 35 -38 -38 57 33 -50 -8 43 -20 -51 37 54 -40 -28 40 2 -59 11 65 -19 -44 31 21 -52 -13 67 8 -54 15 35 -40 -37 57 34 -52 -8 43 -22 -52 36 54 -40 -29 42 1 -59 13 65 -21 -45 31 20 -53 -15 67 5 -55 16 36 -42 -35 61 29 -54 -6 45 -22 -50 44 52 -44 -24 45 -3 -57 18 65 -27 -41 35 17 -58 -8 69 -2 -53 21 33 -46 -30 65 23 -55 1 43 -30 -46 50 47 -49 -17 45 -10 -56 28 63 -34 -38 41 10 -58 3 70 -12 -51 28 27 -52 -19 68 10 -56 13 38 -40 -38 58 34 -54 -6 44 -22 -51 39 53 -45 -28 43 -5 -61 19 67 -28 -43 37 17 -57 -6 70 -6 -54 24 32 -50 -24 66 15 -55 5 41 -34 -41 56 38 -55 -11 46 -18 -56 38 57 -41 -29 45 0 -60 16 66 -27 -43 37 17 -57 -6 70 -6 -54 24 33 -49 -25 68 15 -58 8 40 -36 -42 56 37 -56 -9 44 -21 -54 43 53 -45 -28 48 -5 -59 20 66 -30 -38 38 15 -60 1 71 -12 -53 30 27 -52 -20 70 8 -59 12 38 -42 -36 64 28 -59 -1 45 -29 -49 48 47 -53 -19 47 -10 -58 32 60 -41 -34 43 4 -62 13 67 -23 -45 35 19 -57 -6 73 -6 -53 23 33 -50 -24 70 12 -57 10 42 -38 -41 63 33 -56 -7 47 -25 -52 48 48 -51 -20 46 -12 -59 30 61 -41 -33 43 3 -61 15 70 -24 -48 36 19 -57 -4 73 -11 -56 24 32 -51 -22 71 8 -59 14 39 -41 -35 64 27 -59 -1 45 -31 -47 51 42 -53 -15 47 -15 -55 38 54 -48 -29 46 -4 -61 23 65 -36 -40 41 11 -62 9 72 -21 -48 33 23 -57 -7 74 -5 -55 22 31 -51 -24 71 10 -58 11 39 -42 -36 66 27 -59 -1 45 -31 -46 55 40 -54 -12 47 -19 -55 46 51 -48 -25 46 -5 -60 32 62 -39 -37 42 5 -60 17 68 -31 -44 36 18 -60 4 73 -15 -54 31 27 -56 -12 72 -2 -57 22 34 -49 -26 70 11 -58 10 40 -41 -36 66 26 -58 -2 46 -31 -45 59 37 -55 -11 46 -22 -53 49 48 -49 -19 47 -10 -57 36 58 -45 -32 44 -1 -60 24 66 -36 -38 40 8 -61 12 69 -27 -46 35 18 -59 3 72 -13 -53 29 25 -53 -11 72 -4 -54 20 33 -50 -21 70 8 -57 14 39 -44 -30 68 19 -60 5 43 -37 -38 61 30 -57 -3 44 -29 -46 55 38 -57 -14 47 -21 -54 49 46 -53 -21 45 -10 -57 41 55 -47 -28 45 -4 -60 30 59 -40 -35 43 4 -58 21 66 -33 -41 39 12 -59 13 68 -23 -48 35 17 -59 3 71 -18 -51 27 25 -56 -6 71 -9 -54 24 30 -54 -14 71 1 -57 20 35 -48 -22 69 7 -58 14 37 -43 -29 67 17 -56 8 39 -38 -36 65 23 -58 1 43 -34 -39 61 29 -56 -4 45 -30 -44 56 36 -55 -10 46 -23 -48 51 42 -53 -16 47 -18 -53 47 49 -52 -21 45 -14 -53 42 51 -48 -26 44 -8 -55 36 54 -43 -28 43 -4 -58 31 60 -41 -33 40 1 -58 26 62 -35 -36 40 6 -58 21 64 -31 -40 37 12 -58 16 67 -27 -43 37 13 -57 12 67 -26 -46 34 17 -57 6 68 -21 -49 30 19 -55 3 69 -15 -50 30 25 -54 -2 70 -14 -52 26 24 -56 -5 70 -11 -52 25 27 -52 -7 70 -7 -53 21 30 -50 -10 70 -2 -55 18 30 -49 -15 68 -3 -55 16 34 -48 -17 68 1 -55 17 35 -47 -16 69 5 -55 14 33 -46 -21 66 8 -55 11 34 -44 -21 67 7 -56 10 35 -43 -21 67 7 -57 7 38 -42 -24 65 12 -56 7 36 -42 -25 64 13 -56 8 38 -40 -27 66 11 -55 8 34 -40 -26 65 13 -55 6 38 -43 -25 62 13 -55 6 36 -39 -28 64 13 -57 7 38 -38 -24 65 12 -55 6 37 -41 -26 66 13 -54 5 35 -38 -25 65 12 -55 8 37 -40 -24 65 12 -55 7 35 -40 -24 65 11 -54 9 35 -41 -22 66 7 -53 9 35 -43 -21 65 6 -53 11 32 -42 -19 66 6 -53 13 34 -41 -17 67 4 -52 13 31 -46 -16 66 0 -52 14 30 -47 -13 66 -1 -51 18 29 -46 -9 66 -4 -52 16 25 -47 -5 65 -9 -50 22 25 -48 -2 65 -12 -49 23 24 -51 -1 64 -14 -48 23 21 -50 4 64 -18 -43 28 17 -51 7 63 -20 -43 29 16 -52 13 63 -24 -43 31 14 -52 17 59 -27 -39 32 8 -51 22 57 -31 -36 34 5 -52 26 55 -34 -34 36 2 -49 28 50 -38 -30 37 -4 -50 36 47 -42 -27 37 -7 -49 39 43 -43 -22 38 -13 -47 43 38 -46 -20 38 -15 -42 48 33 -44 -15 38 -21 -37 50 30 -49 -9 39 -25 -34 54 23 -48 -6 36 -31 -29 56 18 -51 1 35 -35 -21 61 12 -50 7 33 -37 -17 61 2 -51 11 29 -42 -11 61 -3 -49 15 25 -45 -4 60 -10 -47 22 20 -46 3 61 -15 -42 22 14 -48 12 58 -24 -41 28 9 -48 19 55 -30 -37 31 4 -48 28 49 -32 -29 34 -4 -46 36 45 -38 -25 35 -9 -43 41 39 -42 -19 36 -17 -38 47 31 -45 -13 36 -23 -34 51 24 -47 -5 35 -29 -27 55 14 -48 3 31 -34 -17 56 6 -48 9 29 -40 -11 60 -2 -47 16 24 -44 1 60 -11 -44 22 17 -45 8 55 -18 -38 27 10 -47 20 52 -28 -33 31 2 -46 27 46 -35 -27 34 -6 -41 36 37 -42 -21 35 -15 -37 43 29 -44 -13 35 -21 -30 51 21 -47 -6 32 -28 -21 54 9 -46 5 29 -37 -13 57 0 -46 12 25 -39 -3 59 -8 -43 18 16 -44 9 54 -19 -39 25 9 -43 20 49 -28 -31 30 1 -41 30 43 -34 -25 32 -7 -39 39 35 -40 -18 35 -18 -32 49 24 -43 -7 34 -26 -24 53 13 -43 2 27 -32 -13 57 2 -45 11 23 -40 -1 56 -12 -41 20 16 -42 11 51 -20 -36 27 7 -42 24 46 -31 -29 32 -3 -40 34 38 -38 -20 31 -14 -35 42 26 -41 -10 31 -24 -25 50 14 -45 1 31 -31 -14 55 2 -42 9 23 -37 -1 54 -10 -40 19 16 -40 12 48 -20 -35 25 6 -40 26 44 -31 -29 30 -6 -39 36 35 -38 -17 30 -16 -31 45 24 -44 -7 29 -27 -20 51 9 -46 4 27 -35 -7 52 -4 -43 15 18 -39 8 54 -17 -35 24 7 -41 20 44 -27 -27 27 -2 -38 33 36 -37 -19 32 -15 -29 44 24 -41 -5 28 -25 -20 52 9 -42 4 26 -31 -7 51 -5 -42 15 18 -38 9 49 -19 -36 22 6 -39 25 42 -29 -27 27 -6 -34 38 31 -39 -17 28 -20 -28 45 19 -42 -2 26 -28 -13 51 4 -42 8 21 -36 1 50 -12 -39 18 12 -37 16 45 -24 -30 26 -1 -37 32 35 -31 -19 28 -11 -29 41 21 -38 -7 29 -23 -17 49 8 -41 3 21 -32 -4 48 -9 -40 14 13 -39 16 45 -20 -31 24 2 -37 29 37 -32 -20 28 -11 -29 40 22 -39 -10 28 -25 -15 49 7 -42 4 22 -33 0 49 -8 -38 14 13 -38 16 45 -24 -30 22 0 -35 30 33 -33 -18 27 -13 -26 42 19 -39 -5 26 -26 -13 47 3 -40 9 19 -34 3 47 -13 -36 20 8 -35 21 39 -25 -26 25 -5 -33 36 28 -36 -14 27 -19 -19 46 11 -40 0 23 -29 -5 49 -4 -39 12 15 -37 13 45 -21 -31 22 0 -34 30 33 -33 -18 25 -13 -25 41 18 -39 -5 25 -23 -10 49 1 -38 7 17 -31 8 46 -16 -32 19 8 -33 24 36 -27 -24 25 -12 -27 39 25 -36 -10 25 -24 -14 46 5 -40 6 19 -31 3 45 -12 -34 17 7 -35 21 39 -26 -24 24 -7 -28 36 25 -35 -9 24 -23 -14 45 7 -37 3 19 -31 1 46 -11 -34 17 7 -35 21 38 -26 -26 25 -10 -27 35 22 -37 -10 24 -20 -13 44 6 -38 4 18 -31 5 43 -14 -32 17 6 -32 23 36 -27 -25 25 -9 -24 38 21 -35 -9 24 -24 -10 46 1 -36 7 16 -32 8 43 -15 -31 19 2 -31 26 32 -30 -17 23 -13 -22 40 15 -35 -2 22 -26 -5 44 -3 -36 11 12 -32 16 40 -20 -26 20 -3 -28 31 29 -32 -13 22 -17 -16 43 9 -38 1 19 -30 1 43 -11 -33 16 5 -30 23 34 -26 -22 23 -11 -23 37 17 -37 -7 23 -22 -7 45 -1 -34 7 13 -31 12 42 -20 -27 19 -2 -27 31 25 -32 -13 25 -17 -16 42 6 -34 3 17 -28 3 43 -10 -31 14 6 -29 25 35 -25 -20 23 -10 -21 38 15 -33 -5 21 -26 -4 43 -3 -35 12 11 -29 19 35 -23 -24 21 -4 -25 34 21 -32 -9 20 -22 -11 42 1 -35 4 14 -28 11 37 -17 -27 17 -2 -28 32 25 -33 -13 22 -17 -13 41 7 -34 2 16 -28 8 40 -15 -29 16 4 -27 27 30 -29 -18 22 -14 -15 40 9 -34 0 18 -26 5 42 -10 -31 14 3 -29 25 29 -26 -20 20 -14 -17 39 13 -34 -2 18 -24 0 39 -9 -30 13 5 -27 24 32 -26 -19 20 -10 -18 39 12 -33 -3 17 -24 2 39 -7 -32 10 7 -27 23 31 -27 -20 19 -11 -19 38 11 -33 -3 17 -23 0 39 -7 -31 12 4 -30 24 30 -26 -20 21 -10 -17 36 14 -33 -4 17 -25 1 40 -10 -31 13 3 -27 24 30 -25 -18 22 -12 -15 37 11 -33 1 15 -25 5 38 -11 -29 15 1 -26 26 25 -25 -15 21 -14 -12 40 8 -32 1 16 -27 9 37 -12 -28 15 0 -25 28 23 -28 -13 19 -18 -9 38 4 -32 4 12 -26 13 35 -18 -23 19 -4 -24 32 19 -32 -8 19 -23 -4 38 -2 -33 9 10 -28 17 33 -22 -22 15 -8 -18 35 15 -32 -5 16 -22 3 38 -8 -31 13 5 -25 21 29 -26 -17 17 -12 -11 38 8 -32 1 13 -26 8 34 -14 -25 14 -2 -23 29 21 -27 -11 18 -18 -5 40 1 -30 4 10 -24 17 31 -19 -21 18 -8 -17 34 13 -31 -6 16 -22 3 38 -9 -30 13 3 -25 25 24 -26 -16 19 -15 -9 38 4 -32 3 12 -25 14 34 -16 -24 14 -4 -19 31 18 -31 -7 16 -21 -1 37 -5 -30 11 4 -24 22 28 -25 -18 18 -13 -10 38 6 -29 -1 12 -25 11 34 -15 -24 15 -4 -19 30 16 -27 -8 16 -17 1 38 -7 -28 9 6 -24 21 26 -23 -17 17 -14 -12 37 4 -30 1 12 -23 12 35 -17 -23 16 -5 -19 31 16 -30 -8 16 -20 3 36 -8 -28 10 3 -21 24 24 -25 -15 16 -14 -9 37 2 -30 3 8 -23 15 32 -18 -22 14 -9 -13 33 12 -31 -5 15 -22 7 35 -12 -26 13 -3 -19 29 21 -29 -12 16 -19 -2 35 -3 -30 9 5 -24 21 26 -23 -16 17 -13 -7 37 4 -29 3 10 -23 13 31 -17 -24 15 -6 -14 33 12 -30 -4 14 -21 8 34 -12 -25 11 0 -18 29 17 -25 -9 15 -20 -1 36 -4 -27 7 4 -21 23 24 -23 -16 13 -14 -7 36 2 -27 3 11 -21 18 28 -18 -19 18 -10 -12 33 8 -28 -1 10 -22 13 32 -15 -23 15 -5 -16 33 15 -27 -7 15 -20 4 32 -11 -25 12 0 -19 28 18 -26 -11 16 -17 -3 36 -4 -29 8 3 -19 25 24 -25 -13 15 -15 -4 35 0 -29 4 6 -21 20 25 -22 -15 17 -12 -10 34 4 -29 3 9 -21 16 26 -18 -21 17 -10 -11 34 6 -28 -1 12 -22 12 30 -16 -23 14 -5 -13 32 9 -29 -3 14 -20 8 33 -14 -23 13 -4 -16 30 14 -29 -6 15 -19 7 33 -9 -24 10 -1 -16 29 14 -27 -8 14 -19 5 32 -10 -27 11 0 -18 28 15 -28 -10 15 -17 3 34 -6 -27 9 2 -18 25 18 -24 -12 16 -16 0 35 -4 -28 8 2 -21 24 21 -23 -13 16 -16 -2 33 -4 -26 6 3 -19 24 20 -24 -15 15 -13 -2 34 -3 -27 6 5 -19 21 22 -23 -15 12 -14 -2 34 -2 -27 4 3 -18 21 22 -22 -14 14 -13 -3 32 -1 -26 5 3 -19 22 24 -22 -14 14 -13 -3 33 0 -26 5 5 -18 22 23 -23 -15 15 -15 -1 34 -2 -25 6 4 -18 22 22 -23 -14 15 -15 -1 35 -1 -27 7 4 -17 23 20 -22 -13 15 -15 1 33 -4 -27 8 3 -18 24 18 -25 -13 13 -14 2 32 -5 -25 5 0 -17 25 19 -23 -12 12 -17 2 32 -6 -27 8 1 -16 27 15 -25 -10 13 -17 7 30 -10 -24 10 -3 -15 26 12 -25 -6 10 -17 8 29 -11 -24 11 -5 -13 30 10 -27 -5 11 -18 11 29 -15 -23 13 -6 -11 33 8 -26 -3 9 -19 14 27 -19 -20 11 -9 -9 32 4 -25 1 6 -17 19 25 -19 -17 12 -11 -3 30 1 -26 4 4 -21 20 21 -20 -14 11 -12 0 30 -4 -25 4 2 -17 25 18 -25 -11 13 -16 3 32 -8 -25 8 0 -15 26 14 -25 -7 11 -18 8 30 -11 -23 9 -4 -13 30 9 -26 -4 8 -18 14 26 -16 -20 11 -8 -8 30 5 -24 -2 7 -18 18 23 -18 -16 12 -14 -2 32 -2 -27 4 4 -14 22 18 -21 -13 12 -14 2 30 -6 -24 7 0 -14 26 14 -24 -9 11 -17 9 28 -12 -22 11 -7 -11 29 6 -29 -2 7 -17 16 24 -17 -20 11 -10 -5 31 2 -25 4 5 -15 20 19 -20 -14 12 -14 3 31 -8 -24 6 -3 -12 28 14 -25 -7 9 -17 10 30 -13 -22 8 -6 -9 28 6 -26 -1 5 -17 17 25 -17 -16 11 -11 -3 32 -2 -25 4 4 -15 23 17 -22 -11 13 -14 6 30 -8 -22 9 0 -11 26 9 -22 -3 11 -17 13 24 -13 -18 12 -9 -5 31 2 -25 3 4 -16 20 21 -22 -14 11 -13 2 29 -8 -23 6 -2 -12 26 12 -25 -8 9 -16 11 25 -14 -19 9 -9 -4 31 3 -26 1 5 -15 20 21 -19 -12 10 -15 1 28 -6 -22 5 -1 -13 27 12 -23 -7 9 -17 11 27 -15 -17 9 -9 -5 29 3 -24 1 3 -16 23 19 -20 -12 11 -14 4 30 -7 -23 8 -2 -9 28 9 -23 -3 6 -17 13 23 -16 -18 11 -10 -2 30 -1 -24 3 1 -15 22 14 -23 -9 8 -14 8 27 -12 -20 8 -5 -8 29 8 -25 -2 5 -16 19 21 -19 -15 10 -12 2 30 -5 -24 6 -2 -11 26 11 -23 -7 9 -17 15 24 -16 -18 9 -10 -3 30 1 -24 3 2 -16 23 15 -21 -11 12 -14 9 26 -11 -20 8 -5 -5 28 4 -25 -2 6 -13 20 21 -19 -13 10 -13 6 29 -7 -22 7 -3 -9 27 9 -26 -3 7 -15 17 22 -18 -18 10 -12 2 30 -6 -25 6 -1 -10 23 12 -23 -5 9 -18 16 23 -15 -18 9 -11 -1 29 -1 -24 3 0 -13 23 13 -23 -8 7 -13 11 25 -15 -19 10 -9 -2 28 0 -24 3 3 -11 24 16 -22 -10 8 -14 10 28 -12 -21 7 -7 -3 26 1 -24 0 3 -14 24 15 -21 -10 9 -13 8 27 -12 -21 8 -6 -3 28 3 -24 0 2 -12 22 16 -19 -11 8 -14 8 25 -11 -20 8 -7 -4 29 3 -24 0 3 -13 22 15 -21 -10 7 -14 9 25 -11 -20 7 -7 -5 29 4 -24 -2 2 -13 21 14 -21 -10 9 -13 11 25 -11 -19 8 -6 -3 28 2 -22 3 1 -13 22 13 -21 -9 8 -16 12 23 -11 -19 8 -8 -1 26 -1 -22 1 0 -12 24 13 -20 -8 7 -13 13 20 -15 -18 8 -9 0 28 -1 -23 3 -1 -9 24 10 -22 -6 9 -13 16 21 -16 -15 9 -11 2 27 -6 -22 4 -2 -9 26 7 -24 -3 4 -14 19 17 -16 -13 8 -12 8 26 -8 -20 7 -7 -4 26 3 -23 -1 2 -13 21 14 -20 -10 8 -13 9 22 -13 -19 7 -9 -2 26 -1 -22 2 0 -12 24 11 -21 -7 5 -15 15 23 -16 -17 8 -9 4 26 -5 -22 6 -4 -8 25 6 -22 -4 4 -13 19 18 -19 -11 7 -12 8 26 -12 -19 8 -7 -2 24 2 -23 1 1 -11 22 13 -22 -6 6 -15 14 21 -16 -16 8 -9 2 25 -5 -22 4 -4 -10 27 6 -21 -4 3 -12 21 16 -18 -11 7 -12 8 23 -11 -17 8 -7 -1 27 -3 -22 0 -1 -9 25 10 -22 -5 5 -11 15 20 -17 -13 8 -11 7 23 -10 -20 5 -6 -3 26 1 -22 0 1 -11 20 15 -20 -9 5 -12 15 20 -14 -17 8 -11 4 25 -8 -22 6 -4 -5 27 8 -21 -3 3 -11 21 14 -21 -9 6 -12 15 23 -13 -17 8 -8 3 26 -6 -19 3 -4 -6 26 7 -22 -3 2 -11 21 15 -20 -9 8 -12 13 23 -13 -17 6 -8 1 25 -4 -20 4 -1 -6 26 6 -21 -3 2 -12 20 14 -19 -10 6 -14 11 22 -13 -16 8 -10 1 24 -5 -22 4 -3 -5 25 4 -22 -4 2 -10 22 15 -19 -9 7 -12 13 20 -14 -15 8 -10 4 25 -6 -20 7 -4 -4 27 4 -22 -1 2 -9 23 11 -21 -8 4 -10 15 20 -16 -14 7 -9 6 25 -8 -18 5 -5 -4 28 1 -23 2 -1 -9 23 9 -20 -5 4 -10 18 17 -16 -14 7 -10 11 23 -13 -18 7 -8 0 28 -2 -19 3 -3 -5 25 6 -21 -4 3 -10 20 14 -19 -10 8 -11 14 21 -14 -13 8 -9 6 26 -7 -19 5 -5 -3 25 2 -21 0 0 -6 23 7 -19 -6 5 -13 18 15 -17 -10 6 -11 11 22 -13 -18 7 -9 3 26 -6 -22 4 -3 -4 26 1 -22 -1 1 -9 22 10 -20 -7 5 -11 19 18 -18 -15 5 -11 10 22 -10 -17 6 -7 3 26 -4 -21 2 -4 -4 24 4 -22 -1 1 -10 21 13 -20 -8 6 -11 17 17 -15 -11 7 -10 10 24 -11 -17 7 -8 2 24 -4 -18 5 -5 -6 23 1 -21 -1 1 -7 25 10 -20 -7 2 -10 19 17 -17 -12 6 -11 10 21 -12 -15 6 -8 6 24 -7 -20 4 -6 -2 27 1 -22 -1 -1 -8 23 9 -20 -4 3 -8 19 13 -20 -11 3 -11 14 20 -15 -15 7 -11 9 23 -10 -19 5 -6 1 25 -3 -20 1 -3 -1 25 4 -21 -3 2 -8 22 9 -18 -8 2 -11 17 15 -19 -13 5 -13 12 20 -13 -16 6 -10 6 24 -7 -20 4 -5 0 26 -1 -19 4 -3 -7 22 7 -21 -4 1 -8 21 12 -20 -8 4 -10 16 16 -17 -11 5 -10 12 20 -12 -15 8 -9 7 23 -9 -17 4 -5 1 25 -1 -20 2 -4 -4 24 4 -20 0 1 -8 24 10 -21 -7 5 -8 19 14 -16 -11 4 -9 12 20 -15 -12 5 -9 8 23 -11 -16 4 -6 3 25 -4 -21 3 -4 0 25 0 -21 -1 -1 -6 23 8 -22 -1 2 -7 19 13 -20 -6 4 -10 17 17 -19 -9 4 -9 13 19 -14 -15 4 -6 8 24 -10 -16 3 -8 2 24 -4 -20 3 -4 -1 24 3 -22 3 -1 -4 23 9 -21 -3 0 -7 22 13 -23 -5 2 -10 16 16 -18 -9 4 -6 13 20 -15 -13 5 -8 10 23 -12 -16 3 -6 5 25 -6 -20 3 -7 1 24 -2 -17 2 -2 -1 24 2 -21 0 -1 -5 22 9 -20 -3 2 -7 19 15 -21 -7 1 -9 15 19 -17 -10 2 -9 11 22 -15 -14 5 -9 7 19 -12 -15 4 -6 6 23 -7 -18 2 -5 1 25 -2 -19 1 -2 -2 22 2 -21 -1 -3 -5 23 6 -21 -4 -1 -5 22 12 -21 -5 1 -9 18 16 -20 -7 2 -6 14 17 -17 -11 2 -9 14 20 -16 -14 3 -6 7 23 -10 -15 3 -7 5 24 -6 -19 0 -5 1 25 -3 -19 2 -4 -2 24 2 -21 0 -4 -4 23 3 -21 -1 -2 -6 23 8 -23 -4 2 -7 19 14 -20 -6 4 -7 17 15 -19 -8 2 -9 14 19 -17 -13 4 -7 11 20 -14 -15 3 -7 7 21 -11 -15 1 -6 6 22 -9 -19 4 -6 3 23 -4 -19 3 -4 2 24 -1 -19 0 -2 -3 21 2 -22 0 -2 -2 22 5 -20 -3 -2 -5 23 7 -21 -3 1 -6 16 12 -21 -6 2 -6 17 13 -18 -9 2 -8 15 16 -18 -11 2 -7 13 17 -16 -10 4 -8 10 20 -14 -12 3 -7 10 20 -12 -15 3 -6 6 22 -9 -17 4 -4 4 25 -7 -18 2 -5 3 22 -4 -19 1 -3 0 25 -1 -21 2 -4 1 23 2 -20 0 -2 -1 23 3 -21 -3 0 -3 22 7 -18 -2 -1 -5 21 9 -21 -3 0 -6 18 10 -21 -6 2 -6 15 12 -18 -7 1 -8 16 13 -19 -10 0 -7 15 17 -18 -10 1 -6 14 17 -15 -10 4 -8 12 20 -14 -12 4 -8 11 21 -12 -14 4 -7 10 20 -11 -14 2 -5 5 21 -9 -17 2 -6 7 23 -7 -17 3 -5 5 22 -7 -18 1 -5 4 24 -5 -19 1 -4 2 23 -3 -19 1 -4 1 24 0 -20 1 -4 1 23 -1 -19 0 -2 0 24 0 -20 -1 -1 -1 23 2 -19 -2 -1 -1 22 4 -21 -2 -2 -2 21 4 -20 -3 0 -1 21 5 -19 -4 0 -4 19 9 -19 -4 1 -6 19 9 -20 -4 -1 -4 20 9 -20 -5 -1 -5 20 11 -20 -5 1 -6 18 12 -18 -6 2 -7 17 13 -18 -6 1 -6 19 13 -18 -7 3 -7 16 14 -18 -8 2 -6 18 14 -18 -10 4 -6 16 15 -16 -8 2 -7 16 16 -16 -10 2 -5 16 16 -18 -9 3 -8 15 17 -15 -11 1 -6 14 18 -16 -11 1 -9 13 17 -16 -10 3 -9 13 17 -16 -9 0 -6 13 19 -15 -11 2 -5 12 17 -15 -13 2 -6 13 17 -15 -13 2 -8 14 19 -17 -12 2 -8 11 18 -13 -13 3 -5 12 18 -15 -13 3 -5 11 20 -14 -12 4 -7 10 19 -14 -14 3 -7 12 21 -14 -12 4 -6 12 16 -12 -13 1 -5 13 20 -15 -13 2 -6 11 19 -14 -11 2 -6 12 17 -15 -14 2 -7 12 19 -14 -14 1 -7 13 17 -15 -13 2 -6 13 17 -13 -11 2 -7 14 17 -16 -12 3 -8 15 16 -17 -11 2 -7 13 15 -16 -11 1 -6 14 16 -15 -9 1 -6 14 17 -17 -9 3 -6 18 14 -18 -9 0 -6 15 14 -18 -9 0 -6 15 14 -18 -9 2 -5 16 11 -17 -7 0 -5 17 13 -19 -9 -1 -5 20 12 -17 -6 -1 -4 19 12 -20 -5 1 -5 21 10 -19 -5 -1 -4 19 9 -20 -4 1 -5 22 9 -19 -3 -1 -1 21 5 -19 -4 -3 -2 21 5 -18 -2 -2 -2 22 3 -19 -2 -1 0 23 3 -17 -3 -4 0 22 1 -19 0 -2 0 21 -1 -20 0 -3 3 22 -1 -17 -2 -6 3 21 -1 -15 0 -5 2 21 -5 -17 0 -6 6 22 -6 -17 2 -5 7 22 -10 -16 1 -5 7 21 -10 -17 2 -6 10 18 -11 -17 2 -5 9 19 -13 -14 1 -6 11 18 -16 -13 1 -6 14 17 -14 -11 1 -4 14 14 -16 -11 2 -5 17 14 -17 -9 1 -6 16 13 -19 -7 -1 -4 19 10 -19 -7 0 -2 19 9 -20 -7 0 -2 21 6 -16 -4 -1 -1 23 2 -20 -4 -4 -2 20 2 -19 -1 -3 0 21 -2 -18 0 -3 3 23 -4 -18 0 -4 4 22 -6 -16 1 -5 6 20 -11 -14 2 -5 8 20 -9 -15 2 -5 9 21 -14 -14 2 -6 13 17 -13 -12 1 -5 14 16 -17 -11 2 -6 15 14 -17 -8 2 -5 18 12 -19 -7 -1 -3 21 10 -18 -6 0 -2 19 6 -21 -2 -2 -1 21 3 -19 -1 -3 0 21 -2 -19 -2 -4 2 22 -1 -18 0 -5 5 20 -7 -16 1 -4 6 23 -8 -16 0 -6 9 20 -11 -14 2 -7 13 20 -16 -12 1 -4 14 16 -17 -11 0 -5 16 13 -16 -7 2 -4 18 11 -16 -5 0 -3 21 9 -18 -4 0 0 19 4 -21 -2 -3 0 21 2 -20 -2 -3 3 21 -1 -20 -1 -5 6 21 -7 -17 1 -6 8 19 -11 -15 3 -5 10 19 -10 -12 1 -5 12 16 -14 -13 1 -6 16 15 -17 -7 0 -4 18 10 -18 -5 -1 -3 19 6 -21 -5 1 0 20 4 -19 -1 -4 0 23 -1 -18 0 -4 6 20 -5 -16 0 -4 6 21 -8 -14 0 -5 11 19 -13 -14 2 -4 13 18 -15 -10 3 -6 16 14 -17 -8 0 -5 18 11 -18 -6 1 -2 20 6 -18 -3 -4 0 23 2 -17 -3 -4 3 21 -2 -17 0 -5 5 20 -8 -18 0 -5 10 20 -12 -14 1 -5 12 18 -14 -10 1 -5 14 15 -16 -8 -2 -1 19 10 -18 -6 -1 -2 20 5 -19 -5 -2 0 20 2 -19 -2 -4 3 22 -4 -18 1 -5 7 20 -9 -15 0 -4 10 20 -13 -13 0 -5 14 15 -15 -9 0 -6 17 11 -18 -7 0 -1 18 7 -18 -6 -1 -1 22 2 -17 -3 -3 2 21 -3 -17 -1 -5 6 19 -7 -16 2 -3 11 19 -12 -13 0 -5 12 18 -15 -11 0 -5 17 11 -19 -8 0 -3 20 7 -19 -4 -3 -1 21 1 -19 -2 -3 5 19 -4 -18 -2 -3 9 21 -10 -13 0 -5 11 18 -13 -14 0 -3 15 15 -17 -10 -1 -4 18 8 -19 -7 -3 -1 19 3 -17 -5 -3 1 21 -2 -18 0 -4 6 21 -6 -15 0 -4 8 18 -11 -14 0 -4 12 14 -16 -9 1 -1 18 9 -17 -7 -1 -3 22 7 -19 -3 -3 1 22 0 -18 -2 -4 5 21 -5 -19 0 -6 10 18 -12 -11 0 -5 14 15 -15 -11 1 -2 18 10 -17 -6 -1 -1 20 5 -19 -6 -2 2 22 -2 -17 -1 -4 5 21 -6 -16 1 -4 11 18 -13 -15 -1 -2 15 11 -17 -9 0 -3 18 9 -18 -5 -3 1 22 2 -17 -3
0.00000 0.04991 0.09963 0.14917 0.19852 0.24770 0.29670 0.34552 0.39417 0.44265 0.49096 0.53910 0.58708 0.63488 0.68253 0.73002 0.77734 0.82451 0.87152 0.91837 0.96507 1.01162 1.05802 1.10427 1.15037 1.19633 1.24214 1.28781 1.33333 1.37872 1.42396 1.46907 1.51404 1.55887 1.60357 1.64814 1.69257 1.73687 1.78105 1.82509 1.86901 1.91280 1.95646 2.00000 2.04342 2.08671 2.12988 2.17294 2.21587 2.25869 2.30139 2.34397 2.38643 2.42879 2.47103 2.51315 2.55517 2.59707 2.63886 2.68055 2.72213 2.76360 2.80496 2.84621 2.88737 2.92841 2.96936 3.01020 3.05094 3.09158 3.13212 3.17256 3.21290 3.25314 3.29329 3.33333 3.37329 3.41314 3.45290 3.49257 3.53215 3.57163 3.61102 3.65032 3.68953 3.72865 3.76767 3.80661 3.84546 3.88423 3.92291 3.96150 4.00000 4.03842 4.07675 4.11500 4.15317 4.19125 4.22925 4.26717 4.30501 4.34276 4.38044 4.41804 4.45555 4.49299 4.53035 4.56763 4.60483 4.64196 4.67901 4.71598 4.75288 4.78970 4.82645 4.86313 4.89973 4.93625 4.97271 5.00909 5.04540 5.08164 5.11780 5.15390 5.18993 5.22588 5.26177 5.29758 5.33333 5.36901 5.40463 5.44017 5.47565 5.51106 5.54640 5.58168 5.61689 5.65204 5.68712 5.72214 5.75709 5.79198 5.82681 5.86157 5.89627 5.93091 5.96549 6.00000 6.03445 6.06884 6.10317 6.13744 6.17165 6.20580 6.23989 6.27392 6.30789 6.34181 6.37566 6.40946 6.44320 6.47688 6.51050 6.54407 6.57758 6.61103 6.64443 6.67777 6.71106 6.74429 6.77747 6.81059 6.84366 6.87668 6.90964 6.94254 6.97539 7.00820 7.04094 7.07364 7.10628 7.13887 7.17141 7.20390 7.23633 7.26872 7.30105 7.33333 7.36557 7.39775 7.42988 7.46197 7.49400 7.52598 7.55792 7.58981 7.62164 7.65343 7.68518 7.71687 7.74852 7.78012 7.81167 7.84317 7.87463 7.90604 7.93741 7.96873 8.00000 8.03123 8.06241 8.09354 8.12464 8.15568 8.18668 8.21764 8.24855 8.27942 8.31024 8.34102 8.37176 8.40245 8.43310 8.46371 8.49427 8.52480 8.55527 8.58571 8.61610 8.64646 8.67677 8.70703 8.73726 8.76745 8.79759 8.82769 8.85776 8.88778 8.91776 8.94770 8.97760 9.00746 9.03728 9.06706 9.09681 9.12651 9.15617 9.18579 9.21538 9.24493 9.27443 9.30390 9.33333 9.36273 9.39208 9.42140 9.45068 9.47992 9.50912 9.53829 9.56742 9.59651 9.62557 9.65459 9.68357 9.71251 9.74142 9.77030 9.79914 9.82794 9.85670 9.88543 9.91413 9.94279 9.97141 10.00000 10.02855 10.05707 10.08556 10.11401 10.14242 10.17080 10.19915 10.22746 10.25574 10.28399 10.31220 10.34037 10.36852 10.39663 10.42471 10.45275 10.48076 10.50874 10.53669 10.56460 10.59248 10.62033 10.64814 10.67592 10.70368 10.73139 10.75908 10.78674 10.81436 10.84195 10.86951 10.89704 10.92454 10.95201 10.97944 11.00685 11.03422 11.06157 11.08888 11.11616 11.14341 11.17063 11.19783 11.22499 11.25212 11.27922 11.30629 11.33333 11.36035 11.38733 11.41428 11.44121 11.46810 11.49497 11.52180 11.54861 11.57539 11.60214 11.62886 11.65555 11.68222 11.70885 11.73546 11.76204 11.78859 11.81511 11.84161 11.86808 11.89452 11.92093 11.94731 11.97367 12.00000 12.02630 12.05258 12.07882 12.10505 12.13124 12.15741 12.18355 12.20966 12.23575 12.26181 12.28784 12.31385 12.33983 12.36578 12.39171 12.41761 12.44349 12.46934 12.49516 12.52096 12.54673 12.57248 12.59820 12.62390 12.64957 12.67521 12.70083 12.72643 12.75200 12.77754 12.80306 12.82856 12.85403 12.87947 12.90489 12.93029 12.95566 12.98101 13.00633 13.03163 13.05690 13.08215 13.10738 13.13258 13.15776 13.18291 13.20804 13.23315 13.25823 13.28329 13.30832 13.33333 13.35832 13.38329 13.40823 13.43315 13.45804 13.48291 13.50776 13.53259 13.55739 13.58217 13.60693 13.63166 13.65638 13.68107 13.70573 13.73038 13.75500 13.77960 13.80418 13.82873 13.85326 13.87778 13.90226 13.92673 13.95118 13.97560 14.00000 14.02438 14.04874 14.07307 14.09739 14.12168 14.14595 14.17020 14.19443 14.21864 14.24282 14.26699 14.29113 14.31526 14.33936 14.36344 14.38750 14.41154 14.43555 14.45955 14.48353 14.50748 14.53142 14.55533 14.57923 14.60310 14.62696 14.65079 14.67460 14.69839 14.72217 14.74592 14.76965 14.79336 14.81706 14.84073 14.86438 14.88801 14.91163 14.93522 14.95879 14.98235 15.00588 15.02940 15.05289 15.07637 15.09982 15.12326 15.14668 15.17008 15.19346 15.21682 15.24016 15.26348 15.28678 15.31007 15.33333 15.35658 15.37981 15.40302 15.42621 15.44938 15.47253 15.49566 15.51878 15.54188 15.56496 15.58802 15.61106 15.63408 15.65709 15.68007 15.70304 15.72599 15.74893 15.77184 15.79474 15.81761 15.84048 15.86332 15.88614 15.90895 15.93174 15.95451 15.97726 16.00000 16.02272 16.04542 16.06810 16.09077 16.11342 16.13605 16.15866 16.18126 16.20384 16.22640 16.24894 16.27147 16.29398 16.31647 16.33895 16.36141 16.38385 16.40628 16.42869 16.45108 16.47345 16.49581 16.51815 16.54048 16.56278 16.58507 16.60735 16.62961 16.65185 16.67407 16.69628 16.71847 16.74065 16.76281 16.78495 16.80708 16.82919 16.85128 16.87336 16.89542 16.91747 16.93950 16.96151 16.98351 17.00549 17.02746 17.04941 17.07134 17.09326 17.11517 17.13705 17.15892 17.18078 17.20262 17.22444 17.24625 17.26805 17.28982 17.31159 17.33333 17.35506 17.37678 17.39848 17.42017 17.44184 17.46349 17.48513 17.50676 17.52837 17.54996 17.57154 17.59310 17.61465 17.63619 17.65770 17.67921 17.70070 17.72217 17.74363 17.76508 17.78651 17.80792 17.82932 17.85071 17.87208 17.89344 17.91478 17.93611 17.95742 17.97872 18.00000 18.02127 18.04252 18.06376 18.08499 18.10620 18.12740 18.14858 18.16975 18.19091 18.21205 18.23317 18.25429 18.27539 18.29647 18.31754 18.33860 18.35964 18.38067 18.40168 18.42268 18.44367 18.46464 18.48560 18.50654 18.52748 18.54839 18.56930 18.59019 18.61106 18.63193 18.65277 18.67361 18.69443 18.71524 18.73604 18.75682 18.77759 18.79834 18.81908 18.83981 18.86052 18.88123 18.90191 18.92259 18.94325 18.96390 18.98453 19.00515 19.02576 19.04636 19.06694 19.08751 19.10807 19.12861 19.14914 19.16966 19.19016 19.21065 19.23113 19.25160 19.27205 19.29249 19.31292 19.33333 19.35374 19.37412 19.39450 19.41486 19.43522 19.45555 19.47588 19.49619 19.51649 19.53678 19.55706 19.57732 19.59757 19.61781 19.63803 19.65825 19.67845 19.69864 19.71881 19.73898 19.75913 19.77927 19.79940 19.81951 19.83961 19.85970 19.87978 19.89985 19.91990 19.93995 19.95998 19.97999
