1 34 8 -1 -18 -30 14 27 3 -1 -24 -23 26 21 -1 -4 -31 -7 32 13 1 -11 -32 5 32 7 1 -19 -30 19 27 3 -2 -25 -20 28 21 -1 -6 -32 -6 32 13 1 -12 -34 7 31 7 -1 -19 -28 19 26 1 -2 -25 -21 27 20 1 -3 -31 -12 31 15 -2 -10 -34 1 32 8 1 -15 -30 12 30 4 -3 -22 -26 21 26 1 -5 -28 -19 28 19 2 -5 -31 -8 30 15 -1 -10 -34 1 32 10 1 -16 -32 10 30 4 0 -22 -28 19 26 3 -2 -25 -20 28 20 1 -6 -30 -12 30 16 0 -7 -32 -6 34 13 0 -11 -32 4 33 9 0 -16 -32 12 32 5 -1 -19 -27 19 27 3 -3 -25 -24 23 26 3 -2 -26 -20 26 21 3 -4 -31 -13 32 16 1 -7 -30 -7 32 16 0 -10 -31 -2 35 11 -1 -12 -32 5 32 9 -2 -16 -32 11 29 5 -1 -19 -29 15 31 4 0 -20 -27 18 29 2 1 -23 -26 22 27 4 -2 -26 -22 24 22 2 -3 -26 -21 24 22 1 -2 -28 -17 29 20 1 -6 -29 -15 29 19 1 -6 -29 -13 32 18 0 -6 -30 -9 32 14 -1 -6 -32 -9 31 14 1 -7 -31 -7 33 13 0 -7 -32 -5 32 13 2 -7 -32 -4 33 13 0 -9 -32 -2 34 14 -2 -8 -32 -3 32 14 1 -9 -32 -3 33 12 -1 -10 -33 -3 35 11 0 -9 -32 -3 34 13 -1 -10 -32 -4 32 14 1 -8 -31 -7 31 13 1 -8 -32 -7 31 17 1 -7 -32 -9 30 16 0 -6 -31 -12 30 18 2 -4 -30 -13 27 20 1 -3 -29 -18 28 21 1 -6 -27 -21 27 24 2 -2 -25 -23 24 25 1 1 -23 -28 21 26 3 -1 -22 -28 16 28 4 0 -17 -31 11 31 7 -1 -17 -31 8 32 7 -1 -13 -33 2 33 11 1 -10 -33 -5 33 14 0 -8 -32 -10 30 17 -1 -5 -29 -16 29 20 1 -1 -28 -22 26 25 2 -3 -24 -25 21 29 3 -1 -21 -31 14 31 5 1 -17 -31 5 33 10 0 -9 -33 -3 32 13 -1 -6 -30 -10 33 20 1 -5 -29 -17 27 24 2 -3 -25 -27 17 29 5 -1 -18 -31 11 32 9 2 -13 -33 0 32 13 1 -8 -30 -9 31 18 0 -5 -30 -18 26 24 3 -2 -22 -26 20 29 3 1 -18 -33 8 32 8 -1 -10 -31 -3 33 16 -2 -6 -30 -18 29 23 0 -2 -26 -25 20 28 3 0 -19 -30 9 31 7 0 -12 -32 -3 32 14 -1 -5 -31 -16 27 24 1 -2 -27 -27 18 29 4 0 -16 -33 5 31 12 -1 -9 -31 -11 29 19 0 -4 -27 -24 21 26 5 -1 -18 -32 10 31 8 1 -11 -34 -7 31 18 -1 -4 -28 -22 24 25 3 -1 -20 -33 11 31 7 -1 -12 -32 -5 32 17 2 -3 -29 -21 22 26 4 1 -19 -33 9 34 10 1 -9 -31 -8 30 19 3 -3 -28 -22 21 28 4 -2 -15 -32 3 32 12 1 -7 -29 -16 27 22 1 -1 -21 -27 13 32 7 2 -12 -33 -4 32 17 0 -3 -27 -24 21 28 4 -1 -18 -31 3 32 14 1 -5 -30 -16 26 24 2 0 -20 -31 10 32 9 -1 -11 -33 -10 30 21 -1 -2 -23 -29 15 29 8 0 -12 -32 -6 32 19 1 -2 -25 -24 20 28 6 0 -13 -33 -3 33 17 0 -5 -28 -24 19 28 4 -2 -16 -33 -2 34 17 -1 -4 -28 -24 21 28 4 1 -14 -31 -3 33 16 -1 -4 -29 -23 23 30 7 1 -15 -32 -3 32 16 -2 -1 -25 -25 18 30 5 1 -12 -33 -7 31 19 0 -1 -24 -27 14 32 9 1 -12 -32 -10 29 23 1 0 -21 -32 9 32 10 -1 -5 -31 -16 25 23 2 0 -18 -31 3 32 14 -1 -3 -26 -22 20 28 5 1 -13 -31 -7 31 21 3 -2 -22 -26 13 30 10 2 -9 -30 -18 28 24 4 1 -20 -34 2 31 16 -1 -2 -27 -26 18 32 7 0 -10 -33 -13 29 23 0 0 -19 -31 4 32 14 1 -5 -28 -23 20 31 5 1 -9 -31 -10 30 21 1 1 -21 -32 6 32 13 -1 -2 -28 -25 17 31 7 0 -8 -32 -14 27 24 4 -2 -18 -32 1 31 17 1 -3 -25 -27 14 33 8 1 -7 -31 -19 23 27 5 -2 -14 -32 -7 31 20 1 -4 -21 -30 6 34 14 -1 -4 -28 -24 17 30 10 -1 -7 -32 -19 25 26 5 -1 -13 -33 -7 30 22 2 -1 -19 -30 2 32 17 0 -4 -25 -28 11 32 9 0 -7 -27 -22 21 30 7 0 -9 -32 -17 27 24 4 0 -14 -35 -9 29 21 0 1 -18 -32 1 32 17 0 -2 -22 -31 9 34 11 0 -4 -28 -25 16 33 10 0 -6 -30 -22 23 30 7 -2 -8 -31 -16 23 27 3 0 -12 -33 -10 29 25 2 2 -17 -33 -4 29 22 2 -1 -19 -30 0 32 19 2 -4 -22 -32 4 33 17 0 -1 -23 -29 8 33 13 1 -2 -23 -28 11 33 12 0 -6 -26 -28 14 33 10 0 -5 -27 -23 18 31 8 0 -7 -28 -22 20 30 8 0 -7 -28 -21 20 29 5 -1 -6 -30 -20 21 30 7 2 -8 -31 -18 22 30 7 0 -8 -30 -19 20 31 6 -1 -8 -31 -20 22 30 7 0 -9 -30 -21 22 29 7 -1 -9 -30 -22 20 31 7 0 -7 -30 -22 20 32 8 0 -6 -28 -24 18 32 10 -1 -6 -30 -25 15 30 11 0 -5 -27 -26 13 33 12 1 -5 -26 -26 11 34 13 1 -2 -22 -30 8 33 15 3 -2 -20 -32 1 33 20 0 -1 -20 -34 -2 30 22 3 0 -14 -32 -8 29 25 4 -1 -12 -33 -11 27 26 6 -2 -9 -29 -19 23 29 8 0 -9 -30 -22 16 33 12 0 -3 -25 -28 11 33 13 0 -3 -22 -31 2 30 19 2 -2 -17 -33 -8 32 24 1 1 -12 -31 -13 26 29 5 0 -9 -31 -21 20 29 10 1 -6 -27 -25 10 33 15 1 -2 -21 -31 1 30 20 1 1 -13 -32 -11 29 26 3 -1 -9 -32 -19 21 31 6 1 -6 -27 -26 12 30 15 0 -3 -22 -33 1 33 20 2 -2 -15 -34 -12 28 28 7 -1 -7 -30 -24 18 32 14 0 -3 -23 -31 5 34 19 1 0 -17 -32 -10 28 25 5 1 -7 -31 -21 16 31 11 -1 -3 -25 -30 5 32 20 1 0 -15 -32 -10 29 26 5 -2 -7 -30 -24 15 33 12 0 -2 -22 -31 -1 31 21 3 1 -12 -32 -17 24 28 6 -1 -3 -26 -27 8 34 19 2 -1 -16 -33 -7 26 26 5 -1 -6 -28 -25 16 34 13 2 -1 -20 -33 -4 31 26 5 -1 -11 -32 -20 19 33 12 0 -2 -21 -31 -2 30 23 3 1 -12 -33 -21 20 33 10 -1 -3 -21 -30 1 32 22 3 0 -9 -34 -20 20 31 11 0 -4 -22 -30 -1 31 24 2 0 -12 -29 -19 18 34 13 -2 -2 -21 -31 -3 29 26 4 2 -9 -32 -22 15 31 14 0 0 -19 -31 -9 28 27 5 1 -6 -27 -29 8 32 20 2 -2 -17 -30 -15 22 31 10 2 -3 -24 -30 -1 31 22 3 -1 -11 -31 -22 15 32 15 1 -1 -15 -32 -10 26 29 8 -3 -4 -27 -29 4 31 20 2 2 -12 -31 -21 17 33 15 0 -1 -18 -31 -10 27 28 8 0 -6 -23 -32 3 31 21 5 0 -10 -31 -23 15 32 14 2 -1 -16 -34 -14 25 29 10 0 -3 -22 -32 -3 30 26 7 1 -8 -25 -28 7 32 20 2 0 -11 -30 -20 17 34 15 2 -1 -16 -32 -15 24 29 11 0 -2 -21 -33 -4 28 26 6 0 -5 -27 -31 4 31 22 3 1 -8 -29 -28 12 32 17 1 -1 -12 -32 -22 17 31 13 1 -1 -16 -34 -17 21 31 11 2 -1 -18 -32 -11 24 30 10 -1 -4 -22 -33 -5 27 29 8 0 -4 -25 -30 -1 28 24 6 0 -5 -26 -28 2 32 25 5 0 -7 -25 -28 5 32 21 2 0 -8 -28 -28 8 33 20 3 2 -10 -30 -26 10 32 20 4 2 -10 -32 -23 12 32 20 2 0 -11 -29 -23 12 32 19 1 -1 -12 -31 -23 13 34 19 0 0 -11 -32 -23 12 32 19 3 1 -11 -30 -22 10 33 19 4 0 -10 -30 -24 10 32 20 3 0 -9 -28 -27 8 32 22 4 -1 -9 -28 -28 6 32 23 3 -1 -6 -26 -29 2 31 23 6 2 -5 -24 -31 -1 28 26 7 -1 -3 -22 -32 -7 29 28 9 1 -2 -19 -33 -11 24 31 11 1 0 -17 -34 -18 19 33 14 3 1 -15 -32 -22 16 33 19 1 2 -11 -29 -27 7 32 21 4 1 -6 -25 -29 1 29 27 7 0 -4 -21 -31 -8 27 31 12 0 -1 -19 -33 -15 19 32 14 1 1 -10 -31 -23 12 34 20 4 -1 -7 -28 -30 1 32 27 7 0 -5 -23 -32 -8 26 29 10 1 1 -15 -32 -19 17 33 16 3 0 -9 -29 -26 6 31 25 4 -2 -3 -24 -32 -8 26 29 11 1 0 -15 -32 -19 17 33 18 1 -1 -8 -28 -29 3 30 26 7 -1 -3 -21 -33 -10 24 31 12 2 0 -12 -32 -22 8 31 20 2 -1 -6 -25 -31 -4 28 29 10 1 -1 -16 -30 -20 16 30 19 2 1 -6 -26 -29 -2 28 29 7 0 -3 -18 -33 -17 16 33 16 1 -1 -7 -26 -32 0 31 28 10 1 -2 -19 -33 -17 16 31 18 4 0 -9 -27 -29 -1 30 29 10 -1 -2 -17 -32 -20 14 32 21 4 1 -8 -27 -33 -6 27 31 12 1 -1 -13 -32 -21 8 32 24 6 0 -3 -19 -33 -14 20 32 14 2 1 -8 -27 -30 0 28 28 9 1 -1 -17 -31 -22 11 31 22 2 1 -3 -22 -32 -11 22 32 13 2 0 -9 -27 -29 -2 30 28 9 0 -2 -14 -33 -23 10 33 23 6 -1 -3 -21 -32 -15 20 32 17 2 -1 -7 -24 -32 -7 26 32 15 0 -1 -10 -30 -30 3 30 28 9 0 -2 -14 -32 -23 9 32 24 5 -1 -3 -19 -33 -19 16 31 20 3 0 -4 -24 -34 -13 21 31 16 1 -1 -7 -26 -32 -7 25 30 13 2 -2 -9 -28 -29 -3 27 31 11 0 0 -13 -29 -27 0 30 28 9 -1 1 -11 -31 -26 2 30 27 8 0 -1 -15 -33 -24 8 32 27 8 0 -4 -15 -32 -25 9 31 24 9 0 -2 -15 -31 -23 10 32 24 6 1 -1 -15 -33 -23 10 31 25 7 1 -4 -16 -31 -23 8 31 25 7 1 -2 -14 -31 -26 7 31 25 8 0 -1 -14 -31 -26 6 29 27 8 0 -1 -13 -33 -29 2 29 28 10 1 -1 -12 -30 -28 -2 28 30 13 0 -1 -10 -28 -29 -6 25 31 13 2 -2 -6 -25 -33 -10 20 32 18 1 0 -6 -21 -34 -15 16 34 21 5 1 -3 -18 -31 -22 10 33 23 6 1 -2 -14 -32 -27 4 29 28 11 2 -1 -11 -27 -31 -6 23 30 15 2 2 -4 -22 -32 -14 18 33 21 4 1 -4 -18 -32 -23 8 31 26 8 0 2 -13 -27 -30 -2 27 31 14 0 -1 -7 -25 -32 -13 17 31 21 3 -1 -3 -18 -31 -23 10 31 27 9 1 -2 -11 -28 -27 -3 26 32 15 3 1 -5 -19 -31 -20 13 32 24 7 0 -1 -10 -30 -29 0 28 29 13 1 -2 -7 -22 -34 -16 16 32 23 6 1 -1 -15 -29 -27 1 28 30 13 3 -1 -6 -22 -32 -16 18 32 26 8 0 -1 -12 -32 -28 -1 28 32 15 2 -1 -4 -22 -34 -17 14 32 26 10 -1 1 -11 -27 -31 -6 24 32 20 4 1 -4 -16 -32 -24 3 32 29 12 0 0 -7 -24 -34 -15 15 33 23 8 -1 -2 -11 -28 -30 -6 23 31 19 2 -1 -4 -17 -33 -24 2 27 30 13 1 1 -6 -23 -33 -17 12 34 27 10 1 1 -8 -28 -32 -12 18 31 22 5 0 -2 -12 -30 -29 -5 23 32 19 1 -2 -2 -16 -31 -26 -1 29 32 16 2 -1 -4 -18 -32 -23 6 29 31 11 0 0 -6 -23 -34 -21 11 32 28 11 0 2 -7 -23 -32 -17 12 33 25 10 1 0 -7 -24 -32 -19 13 33 25 8 2 0 -8 -25 -31 -16 14 33 27 7 0 -1 -8 -24 -32 -17 15 32 25 10 0 -1 -8 -25 -32 -17 13 32 27 9 1 1 -8 -24 -33 -16 13 32 27 10 0 1 -5 -24 -34 -19 10 31 28 11 2 1 -8 -21 -33 -21 7 30 29 13 2 1 -4 -19 -31 -24 2 27 31 16 4 -2 -1 -16 -31 -27 -3 25 33 20 3 -2 -2 -12 -29 -31 -10 19 33 23 7 1 1 -7 -26 -31 -16 14 33 26 10 2 1 -4 -20 -32 -23 6 27 31 15 2 0 -2 -17 -30 -30 -2 23 33 20 5 1 -2 -11 -26 -33 -13 15 33 26 11 1 -1 -5 -20 -32 -24 4 30 31 15 3 0 -4 -16 -31 -29 -8 19 32 22 6 -1 -1 -8 -24 -32 -18 9 29 28 14 3 0 -3 -16 -30 -28 -5 22 32 21 5 1 0 -10 -24 -34 -20 8 29 29 14 2 0 -3 -16 -29 -30 -7 24 33 23 10 -1 1 -7 -23 -34 -22 7 29 30 16 4 0 -2 -13 -28 -32 -10 16 33 26 11 0 0 -6 -20 -32 -28 0 26 33 21 5 -2 0 -10 -24 -33 -20 9 29 30 17 3 -2 -2 -13 -29 -30 -12 14 32 27 11 1 0 -4 -15 -31 -29 -6 21 32 25 9 1 0 -7 -20 -32 -26 0 25 32 20 6 0 1 -9 -22 -33 -21 5 27 32 17 5 0 -2 -9 -24 -30 -19 8 29 28 15 1 -1 0 -9 -26 -33 -17 12 30 31 17 2 0 -2 -11 -27 -33 -16 11 30 30 15 4 2 -3 -11 -29 -31 -14 10 32 30 15 1 -1 -2 -12 -27 -31 -17 10 29 29 16 5 0 -1 -10 -25 -32 -19 10 29 32 19 4 0 -2 -9 -27 -31 -22 4 28 32 18 7 -1 -1 -9 -21 -32 -26 1 24 32 22 5 1 0 -4 -20 -33 -28 -6 22 35 25 10 0 -1 -5 -15 -29 -31 -13 16 32 27 12 0 2 -2 -12 -26 -31 -16 8 30 30 17 5 -2 -2 -8 -22 -33 -27 -1 23 32 23 8 1 0 -4 -18 -32 -28 -9 14 32 29 14 3 0 0 -11 -25 -32 -20 5 29 30 22 6 1 -1 -7 -20 -31 -29 -7 18 31 27 12 1 1 -4 -12 -27 -31 -20 6 28 32 20 6 1 2 -6 -18 -32 -27 -7 18 33 28 12 4 -2 -2 -9 -24 -32 -23 1 24 34 23 10 1 1 -4 -16 -29 -32 -14 13 29 31 18 5 0 1 -6 -20 -31 -29 -8 20 34 28 14 4 2 0 -10 -24 -33 -24 -1 22 32 23 10 2 0 -3 -13 -28 -32 -19 8 26 32 21 10 1 0 -5 -16 -27 -30 -15 9 28 32 19 8 0 -1 -4 -17 -31 -32 -14 14 30 30 19 7 1 0 -6 -19 -31 -30 -12 12 29 31 19 5 -1 0 -7 -19 -31 -29 -10 15 30 31 17 3 1 2 -7 -19 -31 -31 -11 14 31 31 17 5 0 0 -4 -18 -29 -32 -13 10 29 31 21 7 0 1 -3 -16 -31 -31 -19 8 29 33 22 9 1 -1 -3 -13 -26 -34 -23 2 24 33 26 10 3 0 -1 -8 -23 -32 -25 -5 17 32 28 15 3 0 0 -8 -18 -32 -31 -13 13 33 29 19 8 0 0 -4 -14 -27 -33 -22 2 25 35 26 11 3 1 -1 -10 -22 -33 -28 -7 15 30 29 16 5 1 0 -4 -16 -29 -32 -19 5 26 32 24 11 3 2 0 -10 -24 -34 -28 -8 17 31 30 17 6 2 0 -1 -14 -28 -32 -21 2 22 33 27 12 3 1 0 -7 -20 -30 -30 -15 9 28 32 21 9 3 0 -2 -10 -23 -33 -27 -9 15 30 31 18 6 1 -2 -3 -15 -27 -31 -26 -2 19 32 28 18 4 0 -1 -4 -14 -28 -32 -22 1 22 32 27 14 2 1 -2 -4 -17 -30 -31 -21 3 23 33 27 13 3 -1 1 -6 -17 -30 -32 -20 3 24 33 28 12 4 0 0 -6 -16 -28 -34 -22 4 23 32 26 14 4 0 1 -5 -15 -28 -32 -23 -1 23 33 30 15 4 0 0 -3 -12 -27 -33 -27 -4 18 32 30 19 6 0 1 -1 -9 -24 -29 -29 -11 11 29 32 22 10 1 0 -2 -8 -22 -31 -32 -18 6 24 32 27 13 3 -2 -3 -2 -14 -25 -33 -26 -4 17 32 31 20 6 1 0 0 -10 -20 -31 -30 -15 9 27 32 26 13 3 -1 0 -4 -13 -27 -33 -24 -3 19 32 29 21 8 0 0 -2 -9 -21 -34 -36 -18 5 27 34 29 17 5 0 0 -3 -14 -28 -38 -32 -12 12 34 38 29 16 3 0 0 -8 -17 -34 -41 -31 -5 20 41 42 27 13 1 0 -2 -8 -24 -38 -43 -29 -3 26 43 42 28 10 2 1 0 -10 -28 -42 -45 -31 -1 31 48 44 31 13 2 1 -2 -12 -28 -47 -51 -34 -3 32 52 49 30 13 3 -1 1 -11 -30 -49 -55 -39 -5 32 53 57 36 16 3 0 -1 -9 -29 -51 -58 -48 -13 27 57 61 47 21 6 1 0 -7 -27 -50 -65 -55 -26 18 57 69 55 29 9 1 0 -4 -21 -47 -68 -65 -35 10 52 73 64 39 14 3 1 -2 -19 -47 -73 -75 -46 2 52 76 72 43 18 3 0 -2 -19 -47 -76 -81 -54 -2 51 82 77 51 18 4 2 -3 -19 -50 -81 -87 -60 -3 57 90 84 56 23 2 0 -3 -22 -57 -87 -94 -60 3 63 99 90 57 21 4 1 -4 -26 -66 -98 -101 -58 14 78 106 94 54 18 1 1 -8 -34 -79 -110 -103 -50 30 95 117 93 48 14 2 -1 -14 -50 -96 -120 -99 -31 55 113 122 85 38 7 1 -2 -24 -69 -116 -130 -86 -2 83 127 117 72 24 2 -1 -8 -39 -89 -129 -118 -56 34 108 130 99 49 11 2 1 -17 -62 -109 -129 -94 -13 74 125 120 75 30 4 -1 -7 -37 -86 -125 -119 -56 36 109 129 98 49 9 1 -2 -22 -64 -116 -128 -86 -1 85 128 117 67 21 0 0 -10 -45 -101 -131 -109 -34 61 120 124 83 33 5 1 -4 -35 -83 -124 -120 -57 35 108 127 98 46 7 0 -3 -25 -72 -118 -125 -74 17 98 131 107 54 15 0 0 -18 -65 -112 -130 -87 1 88 130 112 59 18 2 -3 -16 -58 -108 -130 -92 -8 81 126 113 65 21 0 0 -14 -54 -105 -129 -96 -10 79 127 116 67 22 0 1 -13 -53 -107 -129 -93 -8 81 129 114 63 18 0 1 -14 -60 -110 -129 -89 -2 86 130 111 59 16 0 -1 -18 -64 -112 -129 -81 13 97 130 105 51 11 2 -2 -24 -74 -121 -125 -66 28 109 129 94 39 6 0 -4 -34 -86 -128 -114 -43 54 120 123 80 29 4 0 -9 -46 -100 -129 -101 -15 80 128 115 65 18 -1 0 -19 -66 -115 -127 -73 21 103 129 99 43 8 0 -5 -34 -87 -129 -114 -39 59 122 121 74 24 1 -2 -12 -56 -110 -130 -85 6 95 131 104 50 9 0 -5 -32 -85 -127 -116 -43 56 122 122 74 25 1 0 -15 -58 -111 -129 -82 13 101 130 99 42 5 -1 -5 -37 -93 -129 -108 -25 71 126 115 64 17 1 -1 -21 -73 -117 -121 -60 41 115 125 83 27 2 0 -14 -53 -109 -129 -82 12 101 131 97 41 8 1 -5 -38 -97 -130 -100 -14 82 128 108 54 13 3 -3 -31 -85 -127 -112 -31 68 125 114 64 18 2 -2 -24 -76 -124 -120 -48 55 123 122 73 21 0 0 -19 -70 -119 -125 -58 45 119 127 77 24 2 0 -18 -65 -118 -124 -63 39 115 125 80 25 2 1 -16 -63 -117 -125 -65 39 116 125 77 25 2 1 -19 -65 -118 -126 -60 40 118 125 75 22 0 -1 -18 -68 -121 -121 -54 50 119 123 69 19 2 0 -24 -75 -121 -117 -42 61 127 116 62 17 -1 -3 -31 -86 -128 -108 -25 78 128 110 51 10 -2 -7 -38 -94 -132 -96 -1 94 131 98 40 2 -2 -7 -51 -111 -129 -75 25 110 125 81 29 2 -1 -17 -70 -121 -121 -47 55 123 119 64 14 -2 -2 -31 -89 -130 -103 -12 87 130 102 42 6 0 -9 -51 -106 -129 -75 28 112 126 79 23 2 0 -22 -73 -126 -115 -34 71 127 109 53 8 1 -5 -43 -101 -129 -85 16 105 128 84 27 2 -2 -19 -72 -125 -117 -39 67 129 110 53 9 0 -5 -43 -103 -129 -81 23 107 125 79 24 2 -1 -23 -78 -127 -110 -25 79 127 103 43 6 1 -11 -53 -113 -125 -64 42 120 122 66 15 -1 -2 -35 -94 -129 -95 6 102 128 86 30 0 0 -18 -75 -126 -113 -28 77 130 104 45 6 -1 -10 -57 -115 -126 -55 53 123 116 59 13 2 -4 -43 -102 -130 -78 29 114 124 72 20 1 -3 -31 -92 -130 -94 7 102 128 84 27 -1 0 -23 -83 -128 -105 -12 93 130 94 34 4 0 -18 -73 -125 -112 -24 82 130 100 39 3 0 -13 -67 -121 -118 -32 76 129 103 42 5 0 -15 -63 -118 -120 -39 70 128 104 44 8 1 -13 -62 -119 -119 -40 69 127 107 45 6 1 -14 -64 -120 -120 -38 73 128 102 41 5 0 -13 -65 -123 -116 -31 77 130 101 37 2 1 -16 -71 -124 -112 -21 85 131 95 31 1 0 -23 -79 -128 -105 -7 97 130 85 26 1 -1 -28 -89 -130 -93 12 108 126 74 19 2 -3 -39 -99 -130 -76 35 121 119 62 11 1 -6 -49 -111 -125 -53 60 127 109 49 6 -3 -13 -66 -123 -115 -25 83 130 92 33 0 -2 -24 -86 -128 -95 10 105 127 73 19 1 -5 -41 -105 -127 -66 45 123 111 54 8 -1 -11 -62 -121 -117 -29 83 130 94 32 2 -1 -25 -86 -129 -90 16 111 123 67 17 -2 -6 -48 -112 -126 -50 62 128 105 41 4 0 -19 -76 -128 -102 -1 103 126 76 17 2 -5 -41 -108 -128 -59 58 127 108 44 3 -2 -15 -76 -127 -103 0 103 127 77 20 0 -6 -46 -109 -125 -54 61 128 105 40 4 0 -21 -82 -128 -97 13 110 123 70 13 1 -8 -54 -115 -122 -36 80 129 94 30 1 -2 -31 -95 -130 -75 39 122 115 51 6 -1 -16 -74 -127 -105 -1 104 127 71 16 1 -7 -50 -115 -124 -39 77 131 94 29 2 -1 -33 -97 -129 -69 46 125 110 46 5 -1 -20 -80 -128 -94 17 113 122 58 8 -1 -12 -64 -123 -112 -12 97 127 77 18 1 -5 -49 -114 -123 -37 80 130 90 26 2 -3 -39 -104 -127 -56 61 129 101 33 2 -1 -29 -95 -130 -71 48 126 108 43 4 -1 -24 -86 -131 -82 32 121 114 49 7 0 -19 -81 -131 -91 22 118 119 54 5 0 -15 -76 -126 -97 14 114 121 59 8 -1 -14 -72 -127 -100 12 110 121 59 10 -2 -14 -72 -126 -101 8 112 122 60 9 0 -14 -71 -128 -98 13 112 119 60 8 1 -15 -75 -128 -99 15 116 121 56 6 0 -17 -78 -131 -91 24 119 114 51 5 2 -19 -85 -131 -83 36 124 110 44 3 -1 -25 -93 -130 -71 51 128 101 35 1 0 -32 -101 -129 -55 66 128 95 27 0 -3 -42 -110 -123 -37 85 131 82 18 0 -6 -56 -122 -114 -9 104 125 68 10 0 -14 -71 -127 -96 17 116 117 50 7 2 -21 -88 -130 -77 48 128 104 35 1 -2 -35 -105 -126 -43 76 128 85 20 0 -5 -55 -120 -112 -8 103 126 65 8 -1 -17 -78 -130 -85 33 122 112 41 3 1 -32 -101 -127 -52 73 129 86 24 1 -5 -54 -120 -111 -7 105 123 61 8 -1 -18 -83 -130 -80 44 125 103 35 2 -4 -39 -108 -123 -32 88 131 73 15 0 -11 -69 -127 -94 23 121 113 43 4 -1 -32 -102 -126 -47 77 129 83 18 -1 -10 -64 -123 -103 16 118 115 47 3 0 -30 -100 -126 -49 77 130 82 19 -1 -10 -64 -125 -98 19 118 114 45 2 0 -31 -104 -125 -39 86 129 75 15 1 -12 -71 -128 -90 34 123 105 36 2 -1 -42 -112 -118 -21 97 127 63 8 2 -20 -84 -131 -69 59 130 92 24 0 -5 -59 -122 -105 9 115 115 46 3 -2 -33 -105 -123 -35 88 129 69 11 -1 -16 -81 -130 -75 54 128 95 23 -1 -6 -58 -123 -103 15 118 112 41 2 -1 -38 -110 -121 -23 99 125 63 6 2 -22 -93 -130 -58 72 129 81 15 0 -11 -75 -128 -82 44 128 97 27 0 -6 -56 -124 -104 12 120 110 42 2 -1 -42 -112 -118 -12 104 120 56 6 -1 -29 -101 -128 -37 88 129 66 8 0 -19 -89 -127 -58 75 129 79 13 0 -15 -78 -130 -73 58 128 89 18 0 -10 -69 -129 -85 43 128 97 28 0 -6 -62 -124 -95 28 125 103 31 1 -4 -55 -123 -102 19 121 108 36 2 -2 -49 -119 -109 11 119 112 40 1 -3 -47 -118 -111 5 118 113 41 0 0 -44 -117 -113 3 114 115 41 2 -1 -45 -116 -114 2 116 114 43 4 -1 -43 -118 -111 5 114 114 39 1 -3 -47 -118 -109 9 118 110 38 2 -3 -51 -121 -106 18 123 106 34 0 -5 -56 -124 -98 26 123 103 29 -1 -6 -62 -127 -88 41 128 96 23 1 -10 -72 -130 -78 57 128 88 18 0 -14 -82 -130 -64 71 131 75 9 -2 -19 -92 -130 -44 88 127 63 6 -1 -30 -103 -123 -22 105 122 50 4 -2 -42 -114 -113 5 116 112 37 1 -4 -53 -124 -97 33 127 97 23 1 -11 -71 -131 -74 61 130 80 12 -1 -20 -90 -128 -42 91 128 59 4 -2 -35 -110 -120 -9 110 116 40 2 -3 -52 -125 -98 33 127 97 23 2 -10 -75 -129 -68 70 129 75 11 -1 -26 -98 -125 -27 103 121 50 2 -1 -45 -119 -105 20 121 103 26 -1 -8 -70 -130 -69 67 129 74 11 0 -26 -100 -125 -22 106 119 46 2 -2 -49 -122 -99 32 126 96 20 -1 -15 -82 -130 -55 83 129 62 6 0 -36 -112 -115 4 117 109 31 -1 -8 -69 -130 -76 62 129 78 11 1 -25 -100 -123 -19 108 115 41 3 -6 -58 -126 -88 51 129 84 15 -1 -24 -96 -127 -26 103 120 44 1 -4 -54 -125 -90 44 128 85 14 -1 -21 -96 -125 -26 104 119 44 0 -3 -56 -128 -89 51 130 81 12 -1 -23 -99 -124 -18 110 116 39 0 -6 -63 -127 -77 62 129 75 10 -1 -29 -107 -118 1 119 107 29 2 -11 -76 -131 -59 81 127 60 3 -1 -44 -120 -104 29 129 94 15 2 -18 -93 -128 -26 104 118 40 0 -7 -63 -129 -77 65 131 71 8 1 -34 -113 -111 14 125 101 22 1 -14 -87 -127 -36 99 121 45 0 -4 -61 -126 -82 65 130 71 8 -2 -34 -115 -108 19 123 95 18 0 -17 -94 -125 -24 107 116 39 1 -8 -68 -129 -64 79 127 60 3 -1 -46 -121 -95 46 129 81 12 0 -28 -107 -115 8 121 100 24 0 -17 -91 -128 -26 105 116 37 2 -7 -73 -129 -58 84 126 53 5 -2 -54 -127 -83 61 129 70 6 -1 -39 -118 -104 34 128 86 13 0 -27 -106 -119 7 121 99 22 1 -17 -93 -126 -20 113 111 32 0 -10 -79 -130 -41 99 121 44 0 -5 -70 -130 -60 85 123 52 2 -5 -59 -129 -75 70 129 59 3 -1 -49 -125 -87 58 132 69 7 -1 -43 -119 -95 45 129 78 9 1 -39 -117 -105 34 129 83 12 -1 -33 -113 -109 22 128 87 14 1 -28 -108 -113 16 126 91 16 -1 -24 -108 -116 11 126 95 17 1 -25 -105 -117 8 124 96 17 2 -24 -104 -117 8 125 96 19 1 -23 -105 -119 8 123 96 17 -1 -25 -107 -116 11 125 96 15 2 -27 -106 -115 18 125 89 16 0 -28 -111 -111 24 128 86 12 0 -33 -113 -107 34 128 80 10 1 -37 -117 -98 44 132 75 8 0 -44 -121 -90 57 130 66 5 -2 -51 -127 -78 71 129 58 2 -4 -60 -130 -64 85 124 47 0 -6 -71 -130 -46 100 119 38 0 -9 -84 -127 -26 111 110 27 -2 -16 -96 -123 -1 122 98 20 -1 -27 -109 -112 24 126 84 9 -1 -38 -120 -96 50 129 66 5 -4 -54 -127 -74 78 126 51 2 -7 -70 -129 -45 99 116 33 1 -12 -88 -126 -13 116 100 22 0 -25 -108 -112 24 128 83 10 -2 -42 -122 -89 61 130 60 3 -5 -63 -129 -56 93 119 41 0 -9 -86 -127 -16 116 104 20 -1 -27 -109 -111 28 128 77 9 -1 -45 -126 -82 70 127 51 3 -6 -73 -130 -40 106 112 28 -1 -17 -100 -119 12 125 87 13 2 -39 -122 -90 62 130 58 4 -3 -68 -130 -44 103 113 30 0 -17 -99 -120 10 125 86 9 0 -40 -122 -84 67 128 52 1 -6 -73 -131 -35 110 108 24 0 -23 -106 -111 28 130 77 6 -1 -53 -127 -67 88 124 39 0 -12 -90 -124 -6 120 94 13 -1 -38 -121 -91 59 128 55 1 -7 -75 -130 -32 113 107 24 -1 -26 -111 -106 41 130 67 3 -1 -62 -129 -48 103 114 29 -1 -21 -105 -115 26 128 74 5 -2 -53 -129 -59 94 119 34 -1 -18 -99 -116 19 127 79 7 -2 -51 -128 -63 93 120 35 1 -15 -100 -118 19 129 78 6 -3 -54 -129 -60 95 118 34 1 -20 -101 -114 25 130 73 6 -2 -60 -128 -49 104 115 27 -1 -24 -109 -107 40 130 66 5 -5 -70 -130 -34 110 105 20 0 -33 -117 -95 61 128 51 2 -9 -82 -124 -8 120 90 14 0 -44 -124 -72 84 123 38 1 -16 -100 -117 26 129 72 4 -3 -66 -131 -39 109 106 21 -2 -29 -117 -92 62 128 50 0 -10 -90 -124 3 126 85 8 -1 -54 -129 -56 100 113 26 1 -26 -111 -100 52 129 55 2 -8 -83 -126 0 125 87 10 -1 -52 -131 -56 98 113 27 1 -26 -114 -99 58 128 50 0 -9 -89 -123 6 128 80 8 -3 -62 -131 -41 108 106 21 0 -34 -121 -84 77 124 40 1 -16 -100 -111 34 129 65 3 -8 -78 -128 -11 123 87 10 -2 -51 -130 -53 103 111 23 0 -31 -119 -87 74 124 43 2 -16 -101 -113 35 129 62 2 -7 -81 -127 -2 125 83 8 -2 -61 -129 -38 111 103 16 -1 -41 -125 -70 90 119 32 -1 -25 -114 -97 61 126 46 1 -13 -100 -114 31 129 64 2 -7 -82 -125 3 126 79 5 -2 -65 -129 -27 120 95 12 0 -50 -128 -53 103 107 21 -1 -36 -123 -75 88 115 29 -1 -27 -116 -93 69 125 40 0 -18 -105 -108 50 129 53 -1 -13 -97 -118 29 130 62 2 -7 -85 -125 11 129 73 2 -3 -74 -126 -7 124 82 5 -1 -66 -130 -22 121 91 9 -2 -56 -129 -36 114 95 11 -3 -53 -129 -46 107 103 15 -1 -44 -126 -57 102 110 20 -1 -41 -124 -65 97 111 21 -1 -35 -123 -71 93 115 26 -1 -34 -123 -77 88 116 28 -1 -31 -122 -80 85 118 30 -1 -28 -119 -82 84 118 28 -1 -28 -119 -83 80 119 32 -2 -31 -121 -83 81 119 30 -1 -31 -120 -82 84 117 29 2 -30 -120 -79 87 116 26 0 -33 -122 -72 89 115 23 0 -36 -124 -70 97 110 21 2 -42 -127 -59 103 107 19 0 -46 -129 -54 108 103 15 -3 -50 -130 -41 114 95 10 -1 -58 -129 -26 120 90 8 -1 -64 -130 -14 124 81 5 -5 -74 -127 4 128 72 3 -7 -83 -123 20 130 61 1 -11 -95 -113 41 128 51 1 -17 -106 -105 62 127 39 -2 -24 -114 -89 80 119 28 1 -33 -122 -69 97 110 18 1 -46 -127 -46 112 98 11 -2 -62 -133 -17 123 81 4 -4 -77 -125 11 129 64 2 -9 -94 -116 41 128 49 0 -19 -107 -97 71 123 30 -1 -31 -122 -72 96 109 19 -1 -48 -131 -39 116 94 8 -1 -66 -128 -4 127 72 2 -7 -89 -118 35 130 50 0 -18 -110 -98 70 122 31 1 -34 -124 -62 101 106 15 -1 -56 -130 -25 122 83 3 -7 -81 -123 20 130 56 2 -15 -105 -104 65 125 35 0 -33 -121 -68 101 107 13 0 -55 -129 -20 124 80 5 -6 -86 -122 30 132 50 -1 -17 -110 -94 77 119 26 0 -42 -128 -49 111 95 9 -1 -70 -128 6 127 63 1 -11 -102 -106 59 124 35 0 -33 -125 -64 106 102 13 -2 -65 -129 -5 128 69 2 -10 -97 -111 55 127 37 1 -31 -123 -66 103 104 13 2 -63 -130 -3 127 67 1 -11 -100 -108 59 124 32 -1 -35 -124 -56 112 96 10 -4 -72 -126 13 130 57 2 -16 -110 -93 77 114 25 -2 -44 -129 -34 121 83 4 -7 -86 -117 41 128 41 0 -29 -120 -70 102 104 13 -1 -66 -129 4 127 60 1 -15 -107 -95 78 118 26 2 -47 -127 -26 122 78 2 -9 -92 -113 54 125 35 0 -33 -127 -51 114 92 6 -4 -80 -121 32 130 45 0 -25 -122 -72 101 102 11 0 -67 -128 13 130 54 0 -19 -115 -82 93 108 16 -1 -64 -131 3 130 60 1 -16 -111 -88 87 112 19 1 -59 -130 -4 127 63 0 -15 -109 -91 83 114 17 0 -58 -127 -4 129 65 1 -14 -109 -89 85 111 18 -1 -61 -130 1 128 61 1 -17 -113 -84 91 107 16 -1 -65 -126 10 131 52 1 -22 -117 -74 100 102 11 -3 -73 -125 26 130 45 0 -29 -123 -58 111 94 6 -5 -85 -117 47 124 33 -1 -40 -130 -34 122 81 2 -8 -99 -103 72 120 21 -1 -52 -131 -9 130 60 1 -17 -112 -81 96 105 12 1 -74 -124 27 128 42 1 -33 -126 -47 117 86 5 -7 -95 -108 65 122 26 1 -52 -128 -8 129 60 2 -20 -115 -77 100 100 9 -4 -79 -119 42 127 35 1 -38 -129 -30 124 71 1 -13 -107 -91 87 108 15 -2 -72 -124 28 130 42 -1 -36 -127 -42 122 77 2 -11 -104 -96 81 113 18 -1 -66 -127 25 129 42 -1 -35 -129 -40 123 77 3 -11 -104 -91 86 110 14 0 -72 -122 32 128 37 0 -38 -128 -29 125 67 0 -17 -115 -81 97 101 9 -4 -83 -118 53 124 28 0 -53 -130 -4 128 56 1 -26 -121 -58 115 83 2 -7 -99 -98 79 112 15 0 -72 -124 33 127 34 0 -41 -131 -18 126 63 0 -20 -118 -67 109 93 6 -7 -97 -104 76 115 17 -1 -68 -126 33 127 36 1 -46 -129 -11 131 60 0 -24 -121 -58 115 84 3 -9 -104 -96 91 109 12 -2 -81 -118 51 125 25 0 -58 -130 11 129 44 -1 -35 -128 -30 125 68 1 -19 -116 -65 110 88 1 -10 -103 -97 88 105 11 -2 -81 -117 57 122 22 0 -60 -128 23 130 40 -1 -42 -130 -13 129 57 0 -30 -124 -46 122 73 1 -14 -114 -76 105 92 5 -8 -100 -98 87 107 12 -2 -83 -114 59 121 21 1 -65 -125 34 126 31 0 -51 -130 4 129 45 0 -41 -129 -20 129 57 0 -27 -125 -44 123 73 0 -17 -118 -67 113 85 2 -10 -108 -84 100 98 7 -6 -96 -100 86 107 11 -3 -88 -112 68 116 19 -1 -75 -119 50 122 22 0 -65 -125 35 127 30 -2 -57 -128 16 129 36 1 -46 -132 3 131 46 0 -40 -131 -11 128 51 0 -33 -130 -26 127 58 0 -28 -125 -38 125 64 1 -23 -125 -46 121 68 0 -19 -121 -55 118 77 1 -17 -118 -62 115 81 3 -15 -115 -69 110 84 2 -13 -112 -74 108 87 4 -11 -110 -78 106 91 5 -9 -109 -80 103 90 4 -11 -109 -82 102 93 5 -9 -104 -83 103 94 4 -10 -108 -84 103 93 5 -10 -107 -83 103 91 4 -11 -107 -81 103 93 5 -11 -110 -79 107 88 1 -13 -111 -74 110 86 0 -13 -113 -69 111 83 4 -16 -116 -63 115 78 2 -17 -119 -58 119 74 2 -20 -122 -47 122 68 -2 -25 -125 -38 125 61 -1 -28 -128 -25 129 57 -1 -33 -128 -14 129 49 0 -41 -129 0 129 40 -1 -49 -129 15 128 33 1 -58 -127 31 127 27 -1 -68 -124 47 122 20 0 -78 -118 66 114 14 -2 -88 -105 82 106 8 -5 -101 -92 98 95 4 -10 -110 -75 108 83 2 -19 -118 -56 122 70 0 -25 -125 -32 128 56 1 -37 -130 -7 131 40 -1 -48 -130 19 128 33 -1 -64 -123 47 122 20 1 -81 -112 73 111 10 -5 -96 -96 96 96 5 -11 -109 -71 115 79 2 -20 -122 -42 124 60 1 -31 -130 -8 129 42 0 -50 -130 26 127 25 -2 -71 -120 60 116 14 -2 -92 -103 88 98 7 -11 -111 -71 113 78 0 -21 -124 -36 128 56 -1 -39 -132 4 130 36 0 -59 -124 46 120 18 -3 -84 -105 82 105 8 -9 -107 -77 111 81 1 -21 -123 -37 128 55 1 -41 -131 8 129 30 0 -65 -124 56 118 13 -3 -91 -100 93 96 4 -13 -115 -62 120 68 -2 -31 -130 -10 129 41 1 -56 -128 40 122 18 -2 -88 -105 88 101 6 -11 -114 -65 117 70 1 -28 -128 -15 131 40 1 -57 -126 42 123 18 0 -91 -103 93 98 4 -14 -115 -55 123 63 -1 -33 -131 1 130 34 0 -66 -121 61 117 11 -4
0.00000 0.02002 0.04007 0.06016 0.08028 0.10043 0.12062 0.14085 0.16111 0.18141 0.20174 0.22211 0.24252 0.26296 0.28344 0.30396 0.32451 0.34510 0.36573 0.38640 0.40710 0.42785 0.44863 0.46944 0.49030 0.51120 0.53214 0.55311 0.57413 0.59518 0.61628 0.63741 0.65859 0.67981 0.70106 0.72236 0.74370 0.76509 0.78651 0.80798 0.82949 0.85104 0.87264 0.89427 0.91596 0.93768 0.95945 0.98127 1.00313 1.02503 1.04698 1.06897 1.09101 1.11310 1.13523 1.15741 1.17964 1.20191 1.22423 1.24660 1.26902 1.29148 1.31400 1.33656 1.35917 1.38183 1.40455 1.42731 1.45012 1.47299 1.49590 1.51887 1.54189 1.56496 1.58809 1.61126 1.63450 1.65778 1.68112 1.70452 1.72797 1.75147 1.77503 1.79865 1.82232 1.84605 1.86984 1.89369 1.91759 1.94156 1.96558 1.98966 2.01380 2.03801 2.06227 2.08659 2.11098 2.13543 2.15994 2.18452 2.20916 2.23386 2.25863 2.28347 2.30837 2.33333 2.35837 2.38347 2.40864 2.43387 2.45918 2.48456 2.51001 2.53552 2.56111 2.58677 2.61251 2.63832 2.66420 2.69015 2.71619 2.74229 2.76848 2.79474 2.82108 2.84750 2.87399 2.90057 2.92723 2.95397 2.98079 3.00770 3.03468 3.06176 3.08892 3.11616 3.14350 3.17092 3.19843 3.22602 3.25371 3.28149 3.30937 3.33733 3.36540 3.39355 3.42180 3.45015 3.47860 3.50715 3.53579 3.56454 3.59339 3.62235 3.65140 3.68057 3.70984 3.73922 3.76871 3.79831 3.82802 3.85784 3.88778 3.91783 3.94800 3.97829 4.00870 4.03923 4.06988 4.10066 4.13156 4.16259 4.19375 4.22504 4.25646 4.28802 4.31971 4.35154 4.38351 4.41561 4.44786 4.48026 4.51280 4.54549 4.57834 4.61133 4.64448 4.67779 4.71125 4.74488 4.77867 4.81263 4.84676 4.88106 4.91554 4.95019 4.98502 5.02003 5.05523 5.09062 5.12619 5.16197 5.19794 5.23411 5.27049 5.30707 5.34387 5.38088 5.41811 5.45557 5.49325 5.53116 5.56931 5.60770 5.64633 5.68521 5.72435 5.76375 5.80341 5.84334 5.88355 5.92404 5.96482 6.00589 6.04726 6.08893 6.13092 6.17324 6.21588 6.25885 6.30217 6.34585 6.38988 6.43429 6.47907 6.52425 6.56983 6.61581 6.66222 6.70907 6.75636 6.80411 6.85234 6.90105 6.95027 7.00000 7.04977 7.09908 7.14795 7.19638 7.24440 7.29201 7.33921 7.38603 7.43247 7.47853 7.52424 7.56958 7.61459 7.65925 7.70359 7.74760 7.79130 7.83468 7.87777 7.92055 7.96305 8.00526 8.04719 8.08885 8.13024 8.17137 8.21223 8.25285 8.29321 8.33333 8.37321 8.41286 8.45227 8.49146 8.53042 8.56916 8.60769 8.64600 8.68411 8.72200 8.75970 8.79720 8.83450 8.87160 8.90852 8.94525 8.98180 9.01816 9.05434 9.09035 9.12619 9.16185 9.19734 9.23267 9.26784 9.30284 9.33768 9.37236 9.40689 9.44127 9.47549 9.50957 9.54350 9.57728 9.61092 9.64441 9.67777 9.71099 9.74407 9.77702 9.80983 9.84251 9.87506 9.90749 9.93978 9.97195 10.00400 10.03592 10.06772 10.09941 10.13097 10.16242 10.19375 10.22496 10.25607 10.28706 10.31794 10.34870 10.37936 10.40992 10.44036 10.47071 10.50094 10.53108 10.56111 10.59104 10.62087 10.65060 10.68024 10.70977 10.73921 10.76856 10.79781 10.82697 10.85603 10.88501 10.91389 10.94268 10.97138 11.00000 11.02853 11.05697 11.08532 11.11359 11.14178 11.16988 11.19790 11.22584 11.25369 11.28147 11.30917 11.33678 11.36432 11.39178 11.41916 11.44646 11.47369 11.50085 11.52793 11.55493 11.58186 11.60872 11.63551 11.66222 11.68886 11.71544 11.74194 11.76837 11.79474 11.82103 11.84726 11.87342 11.89951 11.92554 11.95150 11.97739 12.00323 12.02899 12.05469 12.08033 12.10591 12.13142 12.15687 12.18226 12.20759 12.23286 12.25807 12.28322 12.30830 12.33333 12.35830 12.38322 12.40807 12.43287 12.45761 12.48229 12.50692 12.53149 12.55601 12.58047 12.60488 12.62923 12.65353 12.67777 12.70196 12.72610 12.75019 12.77422 12.79820 12.82213 12.84601 12.86984 12.89362 12.91735 12.94102 12.96465 12.98823 13.01176 13.03524 13.05867 13.08206 13.10539 13.12868 13.15192 13.17512 13.19827 13.22137 13.24442 13.26743 13.29040 13.31332 13.33619 13.35902 13.38180 13.40454 13.42724 13.44989 13.47250 13.49507 13.51759 13.54007 13.56251 13.58491 13.60726 13.62957 13.65184 13.67407 13.69626 13.71841 13.74051 13.76258 13.78461 13.80659 13.82854 13.85044 13.87231 13.89414 13.91593 13.93768 13.95939 13.98107 14.00270 14.02430 14.04586 14.06738 14.08887 14.11032 14.13173 14.15310 14.17444 14.19574 14.21701 14.23824 14.25943 14.28059 14.30171 14.32280 14.34386 14.36487 14.38586 14.40680 14.42772 14.44860 14.46944 14.49026 14.51103 14.53178 14.55249 14.57317 14.59381 14.61442 14.63500 14.65555 14.67606 14.69655 14.71700 14.73741 14.75780 14.77815 14.79848 14.81877 14.83903 14.85926 14.87946 14.89962 14.91976 14.93986 14.95994 14.97998
