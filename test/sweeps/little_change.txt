1 5 8 10 14 18 20 23 27 30 32 32 35 36 35 37 37 38 35 33 33 30 28 24 22 19 15 11 6 4 0 -3 -7 -10 -15 -18 -21 -25 -28 -30 -30 -33 -34 -35 -37 -38 -35 -36 -34 -35 -32 -28 -26 -26 -23 -18 -14 -11 -7 -5 1 5 7 10 14 19 20 24 26 29 31 33 36 36 38 36 36 36 32 33 32 28 27 24 19 18 14 11 7 5 0 -4 -7 -13 -14 -20 -21 -26 -28 -30 -30 -33 -35 -36 -37 -37 -37 -35 -36 -34 -32 -30 -26 -24 -21 -17 -13 -12 -7 -5 0 6 8 11 15 19 22 24 29 31 32 34 36 37 37 37 36 35 34 34 32 29 26 24 23 19 14 11 6 2 0 -4 -7 -11 -15 -18 -23 -26 -27 -27 -32 -35 -35 -34 -37 -36 -37 -34 -34 -33 -29 -29 -27 -22 -22 -15 -14 -11 -7 -3 1 5 10 10 15 19 24 23 28 29 32 34 36 37 36 37 37 36 34 34 30 31 27 23 21 18 15 10 6 3 -2 -7 -8 -13 -15 -20 -25 -25 -28 -29 -32 -34 -35 -36 -36 -38 -36 -36 -35 -32 -30 -30 -24 -24 -19 -16 -13 -10 -4 -1 2 4 9 14 17 19 22 25 29 31 34 33 36 36 36 38 36 35 34 32 32 30 27 23 21 16 13 10 6 3 0 -5 -12 -12 -16 -21 -23 -25 -27 -30 -33 -34 -35 -36 -38 -37 -36 -35 -32 -34 -30 -28 -25 -21 -18 -16 -13 -10 -5 0 2 7 11 14 18 20 23 25 30 31 33 35 35 38 37 36 35 36 33 32 30 28 25 23 19 16 13 9 4 2 -5 -7 -10 -13 -18 -21 -24 -27 -29 -34 -33 -36 -35 -36 -36 -37 -36 -35 -33 -32 -31 -25 -24 -24 -18 -17 -12 -8 -5 0 3 6 11 15 20 21 23 27 30 31 33 36 36 37 36 36 36 35 33 32 30 28 25 20 17 15 11 7 2 -1 -5 -9 -13 -17 -19 -21 -26 -28 -31 -32 -32 -36 -36 -35 -36 -36 -38 -35 -32 -30 -28 -27 -24 -23 -18 -13 -10 -8 -1 0 6 9 13 17 20 24 26 28 30 31 33 36 37 38 39 37 36 33 33 33 29 26 24 18 16 12 7 7 3 -2 -5 -11 -13 -16 -19 -22 -26 -29 -32 -34 -34 -35 -36 -35 -36 -36 -36 -34 -33 -32 -28 -26 -23 -18 -16 -11 -9 -3 -1 1 8 10 12 18 21 23 26 30 33 34 36 37 34 36 37 33 36 35 31 30 27 25 22 19 14 12 8 5 1 -5 -9 -11 -15 -18 -21 -25 -29 -31 -31 -35 -34 -36 -36 -38 -37 -39 -35 -33 -33 -30 -27 -24 -22 -17 -16 -10 -8 -4 2 4 7 12 15 18 22 25 27 29 34 33 36 35 37 36 36 36 34 31 31 29 27 23 20 17 12 10 5 3 -2 -6 -12 -13 -17 -21 -24 -27 -28 -30 -32 -35 -34 -36 -38 -37 -38 -36 -34 -31 -31 -30 -26 -22 -20 -15 -12 -7 -5 -2 3 9 10 12 20 21 23 26 28 32 34 34 36 36 38 37 38 34 33 32 30 28 26 23 18 17 12 10 4 -1 -3 -7 -12 -15 -18 -21 -26 -29 -30 -32 -34 -37 -35 -37 -38 -35 -35 -34 -33 -31 -31 -27 -24 -21 -17 -15 -11 -7 -3 0 3 7 13 16 20 21 25 29 29 32 33 37 36 36 37 36 37 36 34 31 30 27 25 18 17 13 10 5 2 -2 -6 -10 -15 -18 -21 -25 -27 -30 -33 -35 -35 -36 -34 -36 -38 -37 -37 -35 -33 -31 -29 -25 -22 -17 -17 -11 -9 -6 -1 2 7 14 16 20 23 23 28 30 32 33 33 38 38 37 36 36 34 35 32 30 27 24 22 18 16 11 7 2 1 -3 -8 -14 -16 -18 -22 -24 -29 -30 -32 -37 -36 -37 -38 -38 -35 -36 -34 -35 -33 -29 -26 -24 -20 -16 -14 -10 -7 -1 4 6 9 13 17 21 23 28 28 31 35 37 36 38 40 38 34 36 37 31 31 26 27 22 20 17 9 7 5 -1 -3 -8 -10 -15 -19 -21 -23 -28 -30 -32 -34 -36 -36 -37 -38 -36 -36 -35 -35 -32 -29 -27 -25 -22 -18 -14 -10 -8 -2 3 6 9 13 15 19 25 24 27 32 32 34 35 38 36 37 35 37 35 34 33 29 25 22 20 18 12 9 5 2 -3 -6 -9 -14 -18 -20 -23 -26 -30 -30 -34 -36 -37 -38 -37 -36 -39 -37 -33 -33 -30 -29 -25 -25 -20 -15 -10 -6 -4 -1 4 6 13 16 18 24 24 28 30 31 35 34 38 36 37 36 36 34 34 32 29 27 26 20 17 15 10 5 2 -2 -6 -9 -14 -17 -21 -22 -27 -28 -31 -33 -35 -35 -37 -40 -37 -38 -35 -34 -33 -33 -31 -27 -23 -21 -14 -12 -9 -6 -1 3 7 11 15 16 22 26 26 30 32 33 36 36 38 38 37 37 35 32 33 30 28 23 22 19 14 9 7 2 -1 -5 -10 -13 -16 -18 -23 -24 -30 -31 -32 -36 -35 -36 -38 -37 -35 -36 -34 -33 -30 -31 -28 -25 -20 -16 -12 -9 -4 -1 3 6 11 14 19 22 26 27 29 33 34 35 35 38 35 37 38 35 35 33 31 29 25 21 17 15 11 8 5 0 -5 -8 -12 -16 -18 -22 -25 -30 -33 -34 -33 -36 -37 -37 -37 -37 -34 -35 -34 -30 -28 -26 -23 -20 -16 -13 -9 -7 0 2 6 10 13 17 21 25 27 30 30 34 34 37 36 37 36 35 35 33 32 31 27 25 22 18 15 12 9 3 -1 -4 -7 -13 -16 -18 -22 -26 -29 -33 -33 -35 -37 -36 -37 -38 -37 -36 -35 -33 -32 -28 -28 -25 -19 -16 -12 -10 -5 -1 3 6 12 14 16 23 24 28 29 31 35 36 36 37 36 35 38 35 35 34 31 29 25 22 19 16 12 7 4 -1 -1 -7 -13 -15 -21 -23 -24 -28 -30 -33 -34 -36 -39 -38 -35 -38 -35 -33 -33 -30 -29 -27 -23 -20 -18 -14 -11 -6 -2 1 5 11 15 17 21 24 24 32 32 32 37 37 39 38 38 38 35 34 31 29 28 25 20 19 16 10 7 5 -1 -4 -8 -12 -16 -19 -23 -26 -30 -31 -34 -33 -34 -36 -40 -36 -37 -37 -36 -32 -32 -29 -26 -22 -23 -15 -14 -10 -5 -1 0 7 10 13 17 20 25 29 29 32 33 35 36 37 39 38 38 35 35 32 29 28 25 24 18 14 12 6 4 1 -5 -9 -12 -18 -20 -24 -26 -30 -31 -33 -33 -37 -37 -39 -38 -37 -37 -35 -34 -31 -28 -26 -22 -20 -16 -12 -8 -4 1 3 7 9 16 17 21 24 28 30 32 34 35 37 36 37 36 37 36 35 32 29 28 23 19 17 16 11 8 2 -1 -4 -9 -13 -16 -21 -22 -28 -30 -32 -34 -33 -36 -38 -36 -36 -37 -34 -33 -33 -31 -28 -24 -21 -18 -16 -14 -10 -3 1 5 8 12 16 20 23 25 27 31 33 36 35 35 35 37 39 36 35 34 33 30 28 25 20 17 14 11 3 1 -2 -7 -10 -14 -19 -21 -23 -28 -29 -31 -35 -36 -38 -36 -36 -38 -35 -35 -36 -32 -30 -27 -24 -22 -17 -14 -9 -7 -6 3 5 7 12 16 21 23 27 28 32 33 34 37 37 38 36 36 36 37 34 29 26 28 23 18 17 13 11 5 0 -3 -9 -12 -16 -19 -23 -27 -29 -30 -33 -35 -35 -36 -37 -36 -37 -36 -36 -33 -31 -33 -26 -25 -21 -17 -15 -11 -6 1 1 6 10 14 19 23 24 27 29 34 34 36 36 38 38 37 39 34 35 32 30 30 25 22 18 15 11 7 3 1 -4 -9 -14 -17 -19 -24 -25 -29 -31 -33 -35 -37 -37 -37 -35 -36 -38 -33 -33 -32 -29 -26 -23 -20 -16 -11 -7 -5 1 4 9 12 15 19 21 25 27 31 33 35 36 36 38 37 37 37 36 34 31 29 28 24 21 17 15 10 5 0 0 -7 -11 -14 -19 -21 -25 -28 -29 -33 -36 -35 -37 -38 -39 -38 -38 -36 -35 -31 -29 -28 -24 -22 -20 -14 -10 -8 -4 0 4 9 12 18 22 23 26 28 32 34 34 35 38 37 38 37 38 35 34 32 30 26 23 22 16 12 8 3 -1 -4 -8 -11 -17 -19 -22 -26 -28 -29 -34 -36 -37 -38 -38 -37 -36 -34 -35 -36 -30 -29 -27 -23 -21 -17 -14 -8 -5 -2 2 8 10 14 17 21 26 28 31 33 32 36 37 36 39 37 36 36 35 33 30 28 27 20 18 14 12 7 3 -2 -4 -9 -14 -17 -20 -24 -27 -29 -33 -34 -35 -36 -37 -38 -39 -37 -37 -34 -32 -31 -29 -27 -22 -18 -15 -12 -7 -5 2 6 9 13 16 21 22 26 29 30 34 36 36 37 39 37 37 37 35 34 31 29 26 24 19 17 13 7 3 -1 -4 -7 -11 -13 -17 -24 -26 -29 -29 -32 -34 -37 -35 -39 -38 -38 -38 -35 -35 -31 -29 -27 -23 -19 -16 -14 -9 -5 -2 2 8 11 15 20 23 27 27 31 31 34 38 36 37 37 38 38 37 34 33 31 29 24 23 16 14 9 6 1 0 -4 -9 -14 -19 -23 -24 -26 -29 -33 -35 -35 -35 -37 -38 -38 -37 -36 -36 -31 -30 -27 -26 -21 -18 -16 -10 -8 -5 2 4 9 12 17 20 24 27 31 32 34 36 37 38 38 37 36 37 35 33 31 28 27 23 18 16 12 7 5 0 -4 -9 -11 -16 -19 -24 -25 -32 -33 -35 -36 -38 -38 -38 -38 -36 -36 -35 -34 -31 -28 -27 -21 -20 -15 -15 -8 -5 1 5 8 12 15 18 24 24 28 30 32 35 37 36 39 36 37 36 36 35 30 30 28 24 22 18 13 8 5 3 -4 -8 -11 -14 -18 -23 -26 -27 -29 -31 -34 -36 -38 -38 -39 -38 -37 -36 -35 -32 -29 -26 -26 -23 -19 -13 -9 -5 -2 3 6 10 13 21 21 25 28 31 32 35 38 36 37 37 37 36 36 35 34 32 27 25 21 18 14 11 6 1 -1 -6 -11 -15 -17 -23 -24 -26 -29 -31 -34 -36 -37 -40 -37 -37 -37 -35 -35 -35 -29 -28 -26 -22 -19 -15 -12 -7 -3 2 5 10 12 17 20 25 27 31 32 33 36 36 37 39 37 37 36 37 35 30 28 26 22 17 16 12 8 4 -1 -5 -8 -13 -16 -21 -23 -27 -30 -33 -34 -35 -37 -39 -38 -39 -37 -37 -35 -32 -33 -30 -26 -23 -20 -17 -12 -9 -4 0 4 8 13 16 19 24 24 29 31 35 35 36 39 37 37 38 35 35 34 30 30 26 22 18 17 14 8 5 -2 -4 -8 -13 -16 -20 -24 -28 -28 -31 -33 -35 -36 -38 -41 -38 -38 -38 -35 -35 -33 -27 -27 -23 -19 -16 -13 -8 -5 -1 3 8 12 16 18 22 26 28 32 34 36 34 38 39 39 37 37 35 34 33 29 28 24 18 16 13 8 5 1 -4 -8 -11 -16 -18 -24 -26 -29 -31 -33 -36 -40 -39 -38 -38 -38 -38 -35 -34 -33 -30 -26 -24 -20 -17 -13 -10 -6 -2 2 9 12 15 19 21 26 27 32 33 34 38 36 38 38 36 37 34 34 31 31 27 25 20 17 14 9 5 2 -3 -7 -10 -18 -20 -22 -26 -29 -32 -34 -34 -37 -38 -38 -37 -38 -39 -36 -35 -32 -31 -28 -24 -20 -15 -12 -8 -4 0 4 8 11 14 20 21 25 28 31 32 35 36 37 38 41 37 39 35 34 32 30 27 23 20 17 12 9 5 0 -4 -6 -12 -16 -19 -23 -25 -28 -29 -33 -35 -37 -36 -40 -39 -38 -34 -34 -32 -32 -31 -27 -23 -21 -15 -11 -11 -6 -2 3 7 11 15 21 22 24 29 32 32 34 36 35 37 39 37 37 36 34 33 30 28 24 20 19 14 10 6 1 -4 -6 -12 -15 -18 -21 -25 -26 -31 -31 -34 -36 -38 -37 -40 -37 -36 -34 -33 -32 -29 -28 -24 -21 -18 -12 -8 -5 -1 5 6 13 15 19 22 27 30 31 34 36 38 36 39 38 38 36 38 34 33 28 27 24 21 16 14 9 6 0 -2 -8 -12 -15 -18 -22 -26 -29 -32 -32 -37 -38 -39 -38 -40 -37 -39 -38 -34 -32 -30 -26 -24 -21 -17 -12 -9 -3 0 4 8 13 16 17 23 26 27 29 34 34 37 37 38 37 38 37 35 34 32 27 25 24 20 17 13 8 6 1 -3 -8 -12 -16 -19 -23 -25 -29 -32 -32 -37 -38 -37 -39 -40 -39 -37 -34 -33 -32 -30 -27 -22 -20 -17 -12 -7 -4 1 3 8 12 16 20 23 27 27 31 35 34 36 40 38 39 38 39 35 33 32 31 25 23 19 16 13 9 3 0 -4 -8 -11 -16 -20 -23 -26 -29 -33 -35 -36 -36 -38 -38 -37 -38 -37 -36 -33 -31 -29 -25 -23 -20 -15 -10 -9 -5 0 4 9 13 17 21 25 25 30 32 35 36 37 38 38 38 39 37 35 35 32 28 25 22 20 16 10 9 3 -1 -4 -9 -13 -16 -19 -25 -29 -31 -32 -35 -36 -38 -39 -38 -38 -37 -36 -34 -31 -32 -27 -25 -22 -18 -16 -11 -6 -2 3 6 10 13 18 19 26 28 30 33 35 35 38 36 40 38 38 36 34 34 30 28 26 21 19 14 11 6 4 -2 -7 -9 -13 -17 -23 -26 -27 -30 -33 -35 -36 -40 -39 -40 -37 -38 -38 -35 -33 -31 -29 -26 -21 -18 -13 -9 -6 -3 1 7 11 14 18 22 26 29 30 33 35 36 37 39 39 37 38 35 34 31 29 27 25 21 18 13 9 6 0 -4 -5 -11 -15 -16 -24 -24 -29 -31 -34 -35 -36 -38 -39 -38 -37 -37 -36 -35 -32 -30 -26 -24 -19 -17 -12 -10 -5 -1 3 8 11 18 21 24 26 29 30 35 34 37 37 38 40 38 37 37 33 30 28 26 22 21 17 11 8 4 -1 -5 -8 -13 -15 -20 -24 -27 -29 -33 -34 -35 -37 -38 -40 -39 -38 -37 -34 -33 -31 -29 -26 -23 -17 -17 -10 -8 -2 2 4 10 12 18 21 23 27 31 35 35 37 37 36 37 36 36 38 36 33 30 29 28 22 20 16 10 7 1 -2 -6 -11 -13 -18 -22 -24 -27 -29 -31 -36 -36 -39 -37 -37 -39 -36 -36 -34 -35 -31 -28 -25 -21 -17 -14 -10 -7 -2 3 9 11 15 20 23 26 29 33 33 37 38 38 38 38 38 35 37 34 31 30 27 23 22 16 12 7 6 1 -5 -7 -13 -17 -20 -25 -26 -29 -30 -35 -37 -38 -39 -38 -36 -37 -37 -37 -35 -33 -29 -25 -23 -21 -15 -12 -9 -5 -1 6 8 13 17 21 26 27 31 31 33 36 35 37 38 39 38 35 35 33 31 28 25 23 19 15 10 5 5 0 -7 -9 -13 -18 -21 -25 -26 -30 -32 -35 -36 -38 -37 -40 -37 -38 -36 -35 -35 -31 -27 -25 -21 -19 -16 -10 -6 -2 4 5 11 15 20 22 26 29 31 33 35 38 40 37 39 37 39 38 35 34 30 26 26 19 16 14 10 5 0 -4 -9 -11 -15 -17 -23 -26 -30 -32 -34 -37 -36 -37 -40 -38 -38 -37 -36 -33 -32 -28 -26 -24 -21 -14 -10 -8 -2 2 6 10 13 18 20 24 26 28 32 33 37 38 39 38 38 37 37 36 35 30 28 25 24 19 15 9 6 4 -1 -6 -11 -15 -18 -22 -23 -29 -31 -32 -35 -38 -39 -39 -37 -39 -38 -35 -33 -32 -30 -28 -25 -21 -17 -13 -11 -7 0 5 8 10 16 18 23 26 30 33 35 35 38 38 37 40 40 36 36 34 32 31 27 23 20 15 12 7 4 0 -5 -8 -14 -15 -22 -24 -27 -29 -32 -35 -36 -37 -39 -41 -38 -39 -36 -34 -32 -31 -28 -26 -23 -19 -15 -11 -8 -3 2 6 10 15 17 22 25 28 32 33 36 38 38 37 38 38 38 36 35 33 28 29 24 20 17 14 12 3 0 -2 -8 -12 -16 -19 -23 -27 -30 -33 -34 -33 -36 -38 -37 -38 -38 -38 -36 -35 -32 -29 -28 -24 -20 -17 -12 -8 -3 1 5 9 13 17 21 24 27 30 33 36 38 38 38 37 37 38 37 36 34 31 27 26 24 18 17 11 6 3 -2 -6 -12 -14 -17 -23 -25 -27 -31 -34 -36 -36 -37 -39 -39 -39 -38 -38 -34 -31 -30 -27 -24 -20 -17 -13 -10 -6 -1 4 7 11 16 18 23 24 29 34 33 37 37 38 38 41 38 37 35 34 32 29 26 22 19 15 11 7 3 -2 -5 -11 -13 -18 -22 -24 -28 -30 -34 -35 -36 -38 -39 -40 -37 -39 -37 -36 -33 -31 -28 -25 -21 -16 -15 -9 -6 -1 2 8 12 13 17 24 25 29 30 34 36 37 39 38 40 38 38 36 34 34 31 28 23 20 16 12 9 6 -1 -5 -10 -12 -17 -20 -25 -27 -30 -33 -34 -35 -36 -39 -36 -39 -38 -38 -36 -33 -32 -29 -26 -23 -20 -15 -13 -7 -3 2 8 9 14 19 21 25 27 28 36 36 39 38 37 39 37 38 37 35 32 30 28 25 20 19 13 9 4 1 -3 -9 -12 -16 -20 -24 -27 -29 -31 -34 -37 -37 -37 -38 -39 -41 -37 -36 -35 -32 -30 -26 -21 -19 -17 -10 -7 -3 0 4 10 14 18 21 25 28 31 33 36 37 36 39 38 38 40 36 35 33 28 29 25 21 18 16 8 6 2 -4 -7 -13 -16 -20 -23 -27 -28 -31 -33 -36 -38 -39 -39 -39 -39 -38 -35 -33 -31 -31 -25 -21 -18 -16 -11 -7 -5 2 6 10 15 18 20 26 28 30 34 34 37 39 38 36 39 39 35 37 33 31 28 26 21 17 14 8 7 -1 -4 -8 -12 -16 -19 -23 -27 -27 -33 -34 -36 -36 -38 -38 -40 -38 -37 -36 -34 -33 -29 -26 -21 -20 -17 -9 -5 -3 -1 5 10 14 19 23 25 28 32 35 36 36 39 39 39 39 39 38 36 33 30 26 24 22 17 14 9 5 -2 -3 -7 -12 -15 -21 -23 -27 -29 -32 -34 -37 -38 -40 -39 -41 -38 -35 -36 -35 -32 -29 -25 -23 -20 -15 -11 -8 -2 3 4 9 14 17 20 27 28 31 34 34 38 37 40 39 40 38 37 36 32 31 26 24 23 18 12 11 5 1 -4 -7 -12 -15 -20 -24 -27 -31 -32 -33 -35 -37 -39 -38 -37 -39 -39 -36 -34 -31 -28 -26 -21 -19 -15 -13 -7 -3 3 6 10 14 18 20 25 28 31 33 35 38 37 39 38 38 38 37 32 33 29 26 24 21 16 13 8 6 2 -3 -9 -12 -16 -20 -24 -27 -30 -33 -35 -34 -37 -39 -40 -38 -36 -36 -37 -35 -32 -28 -26 -23 -17 -16 -10 -7 -3 4 5 11 14 18 22 26 31 32 34 34 37 39 42 37 37 36 35 36 32 29 27 24 20 18 13 8 5 1 -5 -9 -13 -18 -23 -23 -26 -33 -33 -36 -37 -37 -38 -38 -38 -37 -37 -34 -33 -32 -28 -26 -21 -17 -15 -9 -7 -2 2 8 12 15 17 23 27 27 31 34 36 37 39 39 38 37 36 36 35 31 30 26 24 21 16 11 9 3 -1 -5 -9 -13 -19 -20 -25 -27 -31 -32 -34 -36 -38 -37 -39 -40 -39 -38 -34 -32 -32 -28 -24 -21 -18 -14 -8 -5 -2 4 7 12 17 20 26 25 29 34 35 36 39 38 38 40 38 38 36 34 31 28 24 23 19 15 9 5 2 -2 -6 -11 -16 -18 -22 -24 -28 -32 -34 -36 -36 -38 -39 -38 -38 -37 -38 -35 -31 -29 -26 -22 -19 -18 -12 -8 -5 1 4 10 14 17 20 26 27 31 33 34 36 38 37 38 38 38 37 34 33 31 27 23 22 18 13 9 6 1 -3 -6 -10 -14 -21 -23 -28 -31 -34 -35 -37 -39 -39 -38 -39 -39 -37 -36 -34 -33 -29 -25 -24 -20 -16 -11 -6 -1 1 4 9 14 19 21 25 28 32 33 36 37 39 39 39 39 39 36 38 34 29 28 23 20 18 10 8 5 -2 -4 -9 -13 -16 -21 -23 -26 -31 -33 -34 -36 -37 -36 -40 -39 -38 -38 -36 -35 -31 -28 -23 -19 -18 -14 -9 -5 -1 5 9 11 14 20 25 28 29 32 35 36 37 38 41 40 39 38 36 34 33 30 25 24 17 14 12 8 5 -2 -6 -10 -14 -20 -22 -26 -28 -32 -34 -36 -38 -37 -39 -39 -37 -38 -35 -35 -32 -31 -26 -23 -20 -18 -13 -8 -2 -2 5 9 12 18 19 25 29 30 32 34 36 39 40 39 39 37 37 34 35 30 27 26 22 16 14 12 5 0 -4 -6 -13 -17 -18 -25 -28 -32 -33 -35 -36 -39 -38 -40 -38 -39 -37 -38 -36 -31 -27 -27 -22 -19 -15 -10 -6 -1 0 5 13 16 17 22 27 28 31 33 35 40 39 39 40 38 38 36 35 31 29 28 24 19 14 12 8 2 -2 -6 -10 -13 -18 -21 -26 -28 -31 -34 -35 -35 -39 -39 -39 -39 -38 -36 -36 -32 -29 -28 -22 -22 -16 -12 -8 -5 -1 5 7 14 18 21 25 28 31 33 35 37 38 38 39 38 39 37 33 33 30 28 27 21 18 13 9 6 1 -4 -7 -11 -14 -22 -25 -28 -31 -32 -35 -37 -38 -40 -38 -39 -39 -39 -37 -35 -32 -28 -27 -22 -19 -13 -11 -7 -1 3 6 10 14 20 22 26 30 31 35 37 37 38 40 37 39 39 36 33 33 29 26 24 19 17 12 6 4 -1 -6 -11 -14 -18 -23 -26 -28 -30 -32 -34 -38 -37 -40 -39 -38 -38 -37 -35 -31 -30 -28 -22 -20 -16 -12 -8 -5 0 5 10 12 18 23 24 28 30 32 37 38 40 40 40 39 39 37 35 34 30 28 25 22 17 12 9 7 0 -3 -10 -12 -16 -21 -24 -28 -30 -33 -37 -36 -36 -40 -40 -40 -39 -38 -35 -31 -30 -29 -25 -21 -17 -14 -11 -6 1 4 8 13 15 19 24 26 29 33 34 35 37 39 39 40 40 37 37 34 31 30 27 21 17 16 11 7 3 -3 -8 -12 -15 -18 -25 -28 -29 -33 -34 -37 -39 -40 -39 -39 -39 -38 -37 -34 -32 -29 -27 -23 -19 -15 -11 -8 -2 3 6 9 16 18 22 26 31 31 34 36 38 39 40 40 39 38 37 35 32 32 27 21 20 16 11 8 3 -2 -5 -11 -13 -20 -23 -25 -30 -30 -33 -35 -39 -38 -40 -38 -38 -40 -38 -36 -31 -29 -28 -24 -23 -16 -12 -9 -3 0 4 9 14 19 22 24 29 31 33 36 38 38 40 39 39 37 36 38 31 31 28 24 20 18 12 9 4 -1 -4 -8 -13 -16 -21 -24 -29 -30 -34 -35 -38 -37 -40 -37 -41 -39 -36 -34 -33 -31 -29 -27 -23 -15 -15 -10 -4 0 4 8 14 19 20 23 26 30 34 35 37 39 39 39 40 39 37 35 34 30 29 25 20 20 14 11 5 1 -2 -9 -12 -15 -20 -23 -27 -30 -33 -35 -37 -38 -38 -39 -39 -38 -37 -36 -35 -32 -31 -27 -22 -18 -13 -10 -8 -1 3 6 12 14 18 23 27 30 33 34 37 38 38 39 40 40 37 36 34 32 30 25 23 19 15 11 7 2 -2 -10 -13 -16 -20 -23 -26 -30 -33 -35 -37 -38 -38 -39 -39 -38 -38 -38 -36 -33 -29 -26 -22 -18 -16 -11 -6 -2 2 5 11 16 17 23 27 30 33 34 37 39 39 39 40 39 37 36 35 31 30 25 23 19 15 12 7 3 -3 -8 -10 -15 -18 -22 -27 -31 -32 -34 -37 -36 -39 -40 -39 -39 -37 -37 -36 -32 -30 -26 -23 -18 -17 -13 -8 -2 0 6 9 15 18 21 27 29 31 34 36 38 39 38 41 41 38 35 36 32 31 27 22 19 14 11 9 5 -1 -7 -10 -14 -18 -25 -26 -29 -31 -36 -36 -38 -36 -38 -40 -40 -38 -37 -34 -33 -30 -27 -23 -19 -17 -12 -8 -3 2 3 9 13 20 24 26 28 32 33 34 39 38 38 39 40 39 37 33 33 31 27 23 20 17 11 6 3 0 -3 -11 -14 -19 -22 -27 -30 -32 -32 -36 -38 -39 -40 -38 -37 -37 -37 -35 -34 -30 -26 -23 -20 -17 -12 -6 -4 1 7 9 12 18 22 25 30 31 34 36 38 38 40 40 37 38 36 34 31 33 27 24 22 16 12 9 2 -2 -5 -11 -14 -19 -24 -24 -28 -31 -34 -36 -37 -40 -40 -40 -39 -39 -38 -35 -33 -30 -27 -24 -21 -17 -11 -7 -5 2 7 10 14 17 24 24 30 32 35 36 38 40 39 40 39 38 37 35 32 29 28 23 19 16 13 8 2 -2 -7 -8 -16 -18 -21 -26 -28 -32 -34 -36 -39 -37 -39 -38 -39 -39 -36 -36 -33 -29 -26 -22 -19 -16 -11 -7 -4 2 7 10 15 20 25 25 28 32 35 36 39 39 39 40 39 37 37 36 34 30 26 25 19 15 13 7 2 0 -7 -9 -16 -19 -22 -25 -30 -32 -34 -35 -39 -38 -39 -42 -40 -38 -36 -34 -33 -29 -26 -22 -19 -17 -10 -8 -2 1 7 12 15 18 23 25 31 30 33 37 38 40 40 39 38 36 36 35 33 30 25 24 19 16 11 7 1 -1 -6 -12 -16 -20 -24 -27 -30 -33 -35 -36 -39 -38 -38 -39 -38 -39 -37 -35 -32 -29 -27 -23 -21 -13 -12 -5 -2 3 6 12 15 19 22 25 31 34 34 37 38 36 39 38 40 36 35 34 33 30 28 21 20 14 10 5 2 -4 -7 -11 -16 -19 -25 -27 -32 -33 -35 -37 -39 -38 -39 -39 -39 -36 -36 -33 -32 -28 -25 -23 -17 -15 -10 -5 0 4 7 13 16 20 23 28 32 35 36 38 37 39 41 39 39 37 35 34 31 28 25 24 17 13 8 7 2 -4 -9 -13 -17 -20 -25 -28 -30 -34 -35 -39 -38 -38 -40 -38 -37 -36 -33 -34 -31 -28 -27 -21 -18 -14 -9 -4 1 4 8 13 16 22 25 29 31 34 34 38 40 38 40 38 38 37 35 34 28 26 25 21 15 13 9 3 2 -5 -9 -13 -18 -21 -26 -30 -32 -33 -34 -39 -37 -39 -39 -39 -40 -37 -36 -33 -29 -27 -26 -22 -15 -12 -9 -3 1 5 10 13 18 22 27 29 31 36 38 38 40 39 39 40 38 37 34 33 31 27 23 22 16 11 7 3 -2 -7 -9 -16 -18 -24 -27 -31 -32 -35 -38 -39 -39 -38 -39 -38 -37 -35 -36 -34 -30 -27 -24 -20 -16 -13 -5 -3 3 7 12 14 20 25 28 30 33 37 38 39 40 38 40 38 38 37 33 31 30 26 21 19 13 10 5 2 -3 -8 -12 -17 -22 -23 -28 -31 -32 -34 -38 -37 -39 -40 -40 -38 -38 -36 -34 -31 -27 -24 -21 -17 -13 -9 -4 0 5 9 12 18 20 24 27 30 33 36 38 40 39 40 40 38 36 35 35 30 27 23 20 16 11 7 3 -1 -6 -8 -14 -17 -21 -24 -29 -34 -35 -37 -38 -37 -41 -39 -39 -39 -36 -35 -32 -29 -28 -26 -19 -17 -12 -8 -2 1 6 10 15 18 23 25 28 32 34 35 37 38 40 40 39 37 37 33 33 29 24 22 21 16 10 5 1 -2 -7 -11 -16 -19 -23 -27 -31 -33 -34 -35 -37 -40 -41 -38 -38 -38 -35 -33 -32 -29 -25 -22 -19 -12 -11 -6 -2 3 7 12 17 19 24 26 30 33 35 39 40 37 42 40 38 36 38 33 31 26 23 19 16 12 9 6 1 -4 -9 -12 -17 -22 -24 -29 -29 -32 -36 -37 -38 -39 -39 -39 -39 -36 -35 -34 -30 -28 -22 -23 -15 -12 -7 -3 0 7 9 16 18 20 26 28 32 35 35 39 39 39 40 40 38 35 36 33 28 26 23 20 14 11 8 4 -3 -6 -12 -15 -19 -23 -26 -29 -32 -35 -38 -38 -38 -39 -40 -40 -39 -36 -35 -31 -29 -24 -22 -19 -13 -9 -6 0 4 10 13 17 19 25 29 30 32 34 37 39 39 39 41 39 37 36 33 31 28 22 22 17 12 9 5 0 -5 -11 -15 -17 -21 -25 -29 -31 -32 -37 -39 -39 -38 -37 -40 -37 -37 -35 -34 -30 -29 -23 -20 -17 -11 -8 -3 1 7 9 14 19 23 26 29 33 37 36 39 39 39 41 40 38 36 35 32 30 24 22 18 15 10 6 2 -4 -8 -12 -16 -22 -23 -28 -30 -32 -35 -36 -39 -40 -39 -40 -39 -39 -34 -35 -32 -29 -23 -20 -18 -12 -9 -5 0 4 9 13 16 23 24 28 32 34 38 37 39 41 40 38 37 37 35 34 30 26 24 18 16 11 8 6 -3 -4 -11 -13 -20 -22 -27 -31 -31 -34 -36 -39 -39 -39 -40 -39 -38 -36 -35 -31 -30 -25 -23 -19 -15 -9 -5 0 5 7 14 17 21 24 27 32 33 35 37 38 39 40 40 38 38 37 34 32 28 25 22 16 13 10 4 -1 -6 -9 -13 -18 -21 -24 -28 -31 -34 -34 -38 -38 -40 -40 -39 -38 -39 -34 -32 -31 -27 -23 -19 -14 -12 -8 -4 2 6 8 15 18 23 27 29 32 33 36 37 40 38 38 39 37 38 35 32 30 25 23 20 14 8 5 0 -3 -7 -11 -17 -22 -26 -29 -29 -33 -36 -38 -38 -41 -40 -38 -39 -39 -37 -33 -31 -28 -24 -21 -17 -14 -9 -4 1 5 9 16 17 24 25 28 32 34 37 37 38 38 39 40 38 36 33 34 30 27 22 19 15 11 5 3 -2 -7 -12 -17 -19 -24 -28 -31 -32 -36 -37 -37 -40 -40 -38 -37 -38 -37 -34 -31 -28 -25 -20 -17 -14 -9 -5 0 3 8 12 17 21 24 27 30 33 35 38 40 40 42 40 38 35 34 33 31 26 23 21 16 11 7 3 -1 -5 -11 -14 -18 -23 -26 -30 -32 -34 -34 -37 -41 -40 -41 -40 -37 -37 -36 -32 -30 -27 -24 -19 -14 -12 -6 -2 3 7 11 16 19 26 28 33 33 36 37 38 39 40 39 38 39 36 34 32 30 24 21 16 12 7 2 -1 -6 -11 -15 -18 -19 -26 -29 -32 -34 -35 -39 -40 -39 -39 -40 -39 -36 -35 -33 -28 -26 -24 -18 -14 -11 -6 0 2 7 12 16 20 23 26 31 33 35 39 39 41 40 38 40 38 35 34 30 29 25 21 18 14 11 6 0 -6 -10 -14 -17 -22 -25 -28 -30 -36 -37 -38 -40 -41 -39 -39 -39 -38 -35 -34 -30 -27 -25 -19 -17 -10 -4 -3 0 6 14 16 20 25 27 29 35 37 38 39 40 38 40 38 38 36 34 30 27 26 22 17 13 8 6 1 -3 -10 -13 -17 -23 -25 -31 -31 -35 -36 -36 -39 -39 -40 -39 -40 -37 -36 -33 -29 -28 -22 -19 -17 -12 -7 -2 2 8 11 17 20 24 28 30 33 33 37 37 40 41 40 39 37 35 34 32 28 24 22 17 13 7 5 1 -3 -10 -15 -18 -20 -25 -29 -30 -34 -35 -38 -39 -39 -39 -39 -38 -37 -34 -30 -29 -27 -23 -19 -18 -13 -7 -1 3 5 11 14 20 22 27 31 33 35 38 38 39 42 42 38 39 38 34 32 28 26 21 18 13 9 4 0 -4 -9 -14 -18 -22 -27 -27 -30 -34 -36 -39 -40 -41 -40 -38 -38 -36 -33 -33 -30 -27 -24 -20 -17 -10 -6 -1 1 7 10 14 21 23 27 30 33 36 37 38 39 41 40 40 37 38 34 32 29 25 22 17 12 8 5 -1 -4 -9 -14 -17 -24 -26 -30 -32 -35 -36 -38 -39 -40 -40 -39 -38 -39 -34 -33 -28 -28 -25 -21 -17 -11 -6 -2 3 8 11 14 20 25 28 29 35 37 39 38 38 40 39 40 37 36 34 32 29 25 21 18 13 9 4 -3 -7 -12 -16 -18 -21 -27 -29 -33 -35 -36 -37 -39 -40 -38 -39 -39 -38 -33 -32 -29 -27 -24 -20 -13 -10 -5 0 3 8 12 16 20 24 28 30 34 35 38 37 40 40 39 40 37 37 33 31 29 23 19 16 13 8 3 -3 -7 -8 -17 -21 -25 -27 -31 -33 -34 -38 -39 -40 -41 -40 -40 -37 -35 -33 -32 -30 -26 -23 -18 -14 -9 -5 2 2 9 12 17 21 25 26 33 33 36 40 38 39 41 41 38 38 35 32 30 25 24 20 16 9 8 1 -2 -6 -12 -16 -20 -24 -26 -28 -32 -35 -37 -38 -38 -41 -40 -39 -38 -36 -36 -30 -29 -25 -21 -17 -13 -10 -3 0 4 9 15 18 22 26 30 32 33 38 39 38 39 38 41 39 37 33 33 31 25 23 19 14 11 6 3 -4 -8 -12 -17 -19 -24 -27 -31 -34 -35 -38 -40 -40 -43 -38 -39 -38 -37 -34 -31 -27 -24 -21 -17 -12 -7 -3 1 6 9 16 19 23 29 29 33 35 35 37 40 40 39 40 37 37 34 31 27 27 22 19 13 10 7 0 -5 -10 -13 -18 -21 -26 -29 -32 -34 -37 -38 -39 -40 -41 -41 -38 -37 -34 -33 -30 -24 -23 -18 -15 -11 -7 -2 2 7 12 14 18 23 28 30 34 35 39 38 39 38 40 40 40 36 32 33 27 25 22 15 13 9 4 0 -5 -10 -13 -19 -24 -27 -29 -31 -36 -39 -37 -39 -40 -40 -39 -38 -36 -36 -33 -29 -27 -21 -18 -12 -10 -5 0 2 8 13 19 20 25 27 31 36 36 38 38 39 41 40 39 36 33 33 31 27 23 20 15 11 5 2 -2 -7 -11 -16 -20 -25 -28 -29 -33 -32 -37 -40 -40 -41 -39 -39 -38 -36 -36 -33 -28 -24 -22 -17 -11 -8 -1 1 7 9 15 19 23 27 29 34 35 36 39 38 36 41 38 40 36 34 32 29 25 20 18 14 10 4 -1 -5 -11 -13 -18 -21 -25 -28 -32 -34 -38 -37 -41 -41 -40 -40 -38 -36 -35 -32 -27 -25 -22 -16 -14 -11 -7 -3 2 8 12 18 20 25 28 33 33 37 39 39 39 40 39 39 38 36 33 31 29 22 19 15 11 7 4 0 -8 -12 -16 -19 -24 -26 -31 -33 -35 -38 -38 -40 -42 -42 -38 -37 -36 -34 -31 -28 -24 -20 -17 -11 -6 -5 0 6 9 14 17 22 26 29 32 35 36 39 39 42 41 40 40 37 36 32 30 26 21 19 13 8 5 2 -5 -8 -13 -16 -21 -24 -29 -33 -33 -36 -38 -38 -40 -39 -41 -38 -37 -35 -33 -30 -27 -23 -20 -15 -12 -7 -2 3 8 12 16 21 25 29 31 33 35 38 39 37 39 39 38 36 38 34 33 26 25 20 16 13 9 2 -3 -5 -12 -17 -18 -25 -27 -29 -32 -35 -37 -39 -40 -37 -41 -39 -38 -37 -34 -30 -29 -25 -19 -17 -12 -8 -4 1 5 9 16 20 24 26 31 32 36 36 39 38 40 39 39 38 36 34 32 30 26 22 18 15 11 5 0 -5 -10 -14 -18 -21 -25 -29 -33 -34 -37 -40 -39 -38 -39 -39 -39 -38 -35 -34 -29 -28 -23 -19 -15 -10 -7 0 5 8 14 16 22 24 28 30 33 34 38 40 40 41 40 40 39 35 34 31 28 24 21 15 11 7 3 -1 -7 -13 -16 -22 -25 -28 -33 -34 -37 -38 -39 -40 -40 -41 -38 -37 -35 -33 -33 -28 -25 -22 -15 -11 -9 -1 0 7 8 13 20 24 28 29 32 35 39 37 39 40 39 37 38 37 33 32 27 26 21 18 13 8 3 1 -5 -10 -14 -20 -22 -25 -29 -33 -33 -39 -38 -40 -39 -38 -41 -38 -33 -32 -31 -29 -26 -22 -18 -14 -10 -5 0 4 6 16 20 22 26 29 32 33 38 37 40 39 39 39 37 36 34 32 29 26 22 20 15 10 7 2 -4 -9 -16 -19 -23 -26 -27 -34 -35 -36 -37 -40 -38 -40 -41 -39 -36 -36 -31 -29 -25 -24 -19 -16 -10 -6 0 3 5 13 16 22 23 27 32 33 35 37 38 40 40 39 39 40 34 33 31 28 24 18 17 12 8 4 -2 -7 -12 -16 -20 -23 -28 -33 -35 -35 -37 -42 -39 -40 -39 -40 -37 -36 -34 -30 -27 -23 -22 -16 -12 -8 -2 2 6 12 15 19 24 28 31 34 37 37 40 39 40 40 37 36 36 34 34 28 25 21 15 12 7 3 -1 -6 -10 -15 -19 -25 -28 -29 -35 -35 -38 -37 -39 -42 -39 -38 -36 -36 -34 -33 -27 -26 -22 -17 -12 -10 -5 1 5 10 14 20 20 26 28 33 36 36 39 39 37 39 40 38 37 34 33 29 26 21 18 13 10 5 -1 -5 -10 -15 -19 -23 -26 -29 -32 -35 -37 -37 -39 -40 -40 -39 -38 -36 -33 -33 -28 -26 -24 -18 -15 -11 -5 0 5 10 14 20 22 27 30 31 34 35 38 40 40 40 39 38 37 35 31 29 25 23 19 13 12 6 0 -5 -10 -12 -18 -24 -26 -29 -31 -34 -37 -41 -39 -40 -39 -40 -37 -36 -36 -32 -29 -26 -23 -18 -13 -10 -6 -1 4 9 13 18 22 24 29 29 34 36 38 39 39 39 40 38 39 36 34 29 28 24 19 14 11 5 1 -3 -8 -13 -18 -22 -25 -28 -32 -35 -37 -37 -40 -39 -40 -39 -38 -38 -36 -34 -31 -26 -22 -18 -16 -12 -5 -2 4 9 13 17 21 25 28 32 32 36 39 39 39 40 39 39 36 35 32 27 28 22 21 15 10 6 2 -3 -7 -12 -16 -22 -25 -28 -30 -36 -37 -37 -39 -41 -40 -37 -40 -38 -34 -33 -30 -25 -21 -20 -15 -11 -6 -2 3 8 11 17 21 25 28 33 33 37 38 40 41 40 39 37 38 36 36 29 27 22 20 15 12 4 2 -3 -8 -13 -17 -22 -25 -28 -31 -33 -37 -40 -41 -41 -38 -41 -40 -37 -35 -33 -31 -26 -23 -19 -14 -11 -7 -2 1 8 12 18 21 25 28 32 33 36 37 40 42 40 40 40 36 35 33 30 28 23 19 16 11 8 1 -1 -9 -13 -17 -21 -26 -28 -31 -36 -35 -37 -40 -40 -39 -41 -40 -37 -35 -34 -30 -29 -24 -19 -17 -12 -7 0 2 9 13 16 19 24 27 31 34 34 38 41 40 41 39 37 38 35 33 31 27 24 18 17 10 7 1 -3 -8 -11 -16 -19 -27 -29 -29 -33 -36 -39 -38 -38 -39 -41 -40 -36 -36 -33 -30 -26 -23 -20 -16 -10 -4 -2 4 10 11 17 21 23 29 31 35 34 39 39 41 41 40 39 38 34 34 30 26 23 20 15 10 5 0 -4 -7 -12 -18 -20 -25 -30 -31 -33 -36 -38 -40 -39 -40 -39 -39 -37 -36 -33 -30 -26 -22 -19 -14 -10 -7 -1 5 8 12 17 21 24 26 32 33 36 40 39 40 41 39 37 38 36 32 31 26 23 19 15 10 4 2 -6 -10 -13 -18 -23 -25 -29 -34 -34 -36 -38 -39 -39 -40 -40 -38 -35 -35 -32 -30 -27 -22 -19 -14 -9 -5 1 3 8 14 19 20 25 30 30 35 35 37 40 40 40 39 40 37 36 32 28 28 23 18 13 8 3 0 -5 -8 -12 -17 -21 -26 -28 -33 -34 -36 -38 -39 -41 -40 -39 -37 -38 -34 -31 -32 -25 -22 -18 -14 -8 -5 1 5 9 13 17 22 25 30 32 35 39 38 39 41 41 40 38 37 34 32 29 25 22 18 13 10 3 -1 -5 -10 -17 -18 -24 -26 -29 -32 -37 -36 -40 -41 -41 -40 -39 -38 -36 -35 -30 -28 -24 -20 -15 -11 -8 -3 2 7 10 16 19 23 27 29 34 36 37 41 41 39 38 39 38 38 34 32 30 24 22 17 12 10 4 -2 -8 -10 -17 -18 -24 -26 -29 -32 -35 -36 -38 -40 -40 -39 -37 -37 -35 -33 -30 -27 -25 -19 -16 -12 -8 -2 1 6 10 18 20 23 29 32 32 34 38 41 41 40 40 39 38 34 35 30 28 24 22 16 9 6 1 -3 -6 -13 -16 -21 -23 -26 -30 -33 -37 -39 -40 -39 -40 -39 -39 -36 -35 -32 -29 -27 -25 -19 -13 -9 -7 -1 3 7 12 16 20 26 30 31 33 37 39 39 41 40 41 39 37 35 32 29 26 22 20 14 11 5 0 -3 -10 -15 -18 -21 -26 -28 -33 -34 -36 -39 -40 -39 -41 -40 -39 -37 -37 -32 -27 -26 -23 -17 -14 -9 -6 -1 3 10 13 20 22 26 31 31 34 38 38 39 41 39 39 37 36 34 31 28 24 21 17 12 8 4 -2 -5 -11 -15 -19 -23 -29 -30 -34 -36 -36 -39 -39 -41 -41 -37 -39 -35 -35 -31 -29 -24 -21 -16 -12 -6 -3 1 7 12 17 21 25 28 29 32 37 37 39 39 39 40 40 38 35 33 31 29 25 20 15 11 6 1 -2 -5 -13 -17 -22 -25 -28 -31 -34 -36 -39 -37 -39 -41 -39 -38 -37 -34 -32 -29 -26 -23 -19 -14 -11 -4 -1 3 9 16 16 21 26 30 31 34 37 39 39 41 40 38 39 39 36 30 29 27 22 19 11 8 4 -1 -4 -11 -15 -17 -23 -28 -29 -33 -35 -37 -38 -40 -41 -40 -40 -39 -36 -34 -32 -28 -24 -21 -16 -14 -9 -3 4 5 11 15 20 24 27 31 34 36 38 39 40 38 40 38 38 36 34 30 27 23 19 16 12 8 2 -1 -5 -12 -16 -20 -25 -28 -30 -34 -36 -37 -40 -41 -40 -40 -37 -37 -36 -33 -31 -28 -22 -18 -17 -10 -5 -1 6 10 12 17 21 25 30 31 36 36 39 41 39 40 41 39 38 36 32 30 25 22 16 14 10 2 0 -6 -10 -13 -17 -22 -26 -28 -31 -34 -37 -39 -39 -40 -41 -39 -36 -36 -33 -32 -28 -24 -21 -15 -14 -7 -4 0 5 12 15 17 25 26 31 33 36 38 39 41 40 40 38 39 35 33 31 27 24 19 17 13 9 3 -3 -7 -11 -16 -20 -24 -27 -31 -34 -36 -36 -40 -40 -39 -38 -39 -38 -33 -33 -29 -25 -22 -20 -15 -11 -6 0 3 10 14 17 24 27 29 32 36 35 37 41 40 41 40 41 36 34 32 31 24 22 18 14 9 5 0 -5 -10 -12 -18 -23 -27 -30 -33 -36 -39 -38 -40 -40 -40 -38 -38 -35 -34 -31 -27 -23 -22 -16 -13 -8 -3 2 6 13 16 20 23 27 30 34 36 38 40 40 42 41 40 38 35 34 30 26 22 20 16 10 7 2 -4 -9 -12 -17 -20 -25 -29 -29 -35 -37 -37 -40 -40 -41 -40 -38 -36 -35 -31 -30 -26 -23 -19 -14 -10 -5 1 5 10 15 18 22 23 29 30 37 37 37 37 41 41 40 38 37 35 32 28 24 22 16 12 9 1 -1 -7 -10 -16 -20 -25 -28 -31 -35 -34 -37 -38 -38 -39 -39 -40 -38 -35 -33 -31 -27 -24 -20 -15 -11 -6 -3 2 9 13 16 23 25 28 31 35 37 38 39 40 41 39 37 37 34 33 30 27 24 17 12 9 5 -1 -5 -10 -14 -18 -22 -26 -32 -34 -34 -36 -37 -40 -41 -40 -39 -38 -37 -33 -31 -28 -26 -22 -16 -13 -7 -3 0 8 11 15 19 24 26 31 35 36 37 40 41 41 41 40 37 34 33 28 27 22 21 13 10 6 2 -6 -9 -13 -16 -21 -25 -28 -31 -34 -34 -39 -38 -38 -40 -39 -37 -37 -35 -32 -29 -24 -22 -17 -14 -8 -4 1 6 10 16 18 23 26 30 34 35 37 39 41 39 40 38 37 35 34 31 27 23 21 16 12 7 3 -2 -6 -13 -17 -20 -23 -29 -30 -35 -36 -37 -40 -41 -39 -39 -39 -38 -34 -33 -30 -28 -21 -18 -14 -8 -5 -1 3 9 12 20 22 25 31 32 36 36 38 41 40 42 39 38 37 34 31 30 24 21 16 9 9 3 -3 -5 -10 -14 -20 -23 -29 -28 -34 -36 -37 -39 -40 -39 -40 -38 -36 -35 -34 -32 -27 -24 -21 -15 -11 -7 -2 2 10 12 18 22 25 27 31 35 37 39 38 39 40 38 38 36 33 33 29 26 22 17 13 9 5 -2 -5 -9 -14 -19 -23 -27 -31 -34 -35 -37 -39 -38 -39 -40 -41 -38 -37 -35 -30 -28 -23 -21 -14 -10 -5 -2 2 8 12 19 22 23 29 31 34 36 38 40 40 40 40 39 35 35 34 30 25 22 20 12 7 4 -1 -7 -10 -13 -17 -22 -26 -29 -32 -34 -37 -39 -40 -41 -40 -39 -38 -38 -35 -31 -27 -23 -21 -16 -9 -9 -4 2 8 11 17 18 25 27 31 35 34 38 39 39 42 40 39 37 36 31 31 25 20 18 14 9 5 0 -4 -9 -14 -18 -23 -25 -31 -32 -33 -37 -39 -39 -41 -39 -40 -39 -36 -34 -31 -29 -23 -21 -15 -12 -6 -2 1 7 12 17 18 25 26 31 33 35 40 39 41 40 41 40 37 34 35 30 25 23 19 12 11 6 0 -3 -11 -11 -17 -22 -25 -28 -32 -35 -38 -39 -41 -41 -39 -40 -39 -35 -34 -30 -27 -26 -19 -16 -11 -7 -4 1 5 10 15 20 23 28 30 32 35 38 39 39 41 38 38 39 35 34 30 25 23 18 12 10 6 -1 -6 -11 -13 -17 -21 -26 -30 -31 -37 -37 -40 -40 -41 -39 -40 -38 -36 -35 -31 -29 -25 -19 -15 -12 -8 -3 1 5 12 15 20 23 27 32 34 34 38 38 40 40 39 38 37 37 32 31 27 23 18 13 9 6 0 -5 -9 -13 -17 -24 -25 -30 -33 -34 -37 -39 -37 -40 -40 -39 -38 -35 -35 -32 -28 -23 -22 -17 -12 -8 -1 2 9 10 14 21 26 28 30 35 38 36 39 41 39 40 39 39 36 32 31 25 23 21 15 10 5 2 -4 -10 -12 -18 -21 -26 -30 -34 -35 -38 -38 -39 -41 -40 -38 -38 -36 -34 -30 -27 -24 -22 -16 -12 -8 -3 4 7 13 17 22 23 28 31 34 36 38 39 40 39 39 38 36 34 33 27 27 23 17 12 9 4 -4 -5 -10 -14 -20 -22 -28 -28 -33 -35 -37 -38 -39 -41 -41 -40 -36 -36 -36 -31 -28 -24 -19 -18 -10 -8 -2 2 8 11 15 21 24 29 31 36 37 39 40 39 39 40 38 36 34 31 29 26 21 18 15 9 4 -1 -4 -9 -15 -19 -23 -27 -30 -33 -35 -39 -38 -39 -38 -39 -39 -36 -36 -33 -32 -28 -23 -19 -15 -10 -7 -1 4 9 14 17 20 25 29 31 34 36 39 39 39 41 39 39 36 35 33 32 25 21 17 14 6 3 -1 -5 -12 -16 -19 -23 -25 -31 -35 -36 -37 -39 -39 -40 -41 -37 -37 -34 -33 -28 -25 -24 -19 -14 -12 -6 0 5 9 12 19 22 28 29 32 34 37 38 41 38 40 39 36 38 36 31 28 22 20 16 11 6 1 -5 -7 -11 -16 -21 -24 -28 -32 -35 -35 -37 -39 -40 -40 -40 -38 -35 -34 -34 -28 -25 -22 -17 -13 -8 -6 0 5 11 15 18 23 27 29 32 35 38 38 40 40 40 39 40 35 33 30 27 21 19 15 8 5 2 -4 -8 -12 -17 -21 -27 -29 -32 -36 -37 -38 -38 -41 -40 -39 -38 -37 -34 -32 -29 -24 -19 -16 -11 -7 -2 2 5 12 15 21 23 29 32 33 35 39 38 41 40 40 37 36 37 33 29 26 21 17 12 10 4 -3 -5 -10 -15 -19 -23 -26 -29 -34 -35 -38 -39 -40 -40 -38 -38 -40 -38 -34 -31 -26 -22 -19 -17 -10 -6 -2 4 9 14 18 21 25 28 32 35 36 38 38 40 41 38 38 36 33 31 29 24 21 16 11 8 2 -2 -6 -11 -14 -19 -24 -28 -32 -33 -37 -37 -39 -41 -40 -39 -39 -37 -35 -31 -28 -26 -23 -18 -14 -10 -5 1 5 10 15 18 20 25 28 34 35 35 37 41 38 40 39 37 37 31 30 25 24 19 15 9 6 2 -4 -8 -14 -18 -20 -25 -29 -33 -34 -39 -37 -40 -39 -38 -38 -38 -34 -34 -31 -26 -25 -19 -15 -11 -7 -3 2 7 11 16 21 23 26 32 33 36 39 37 39 39 39 38 37 34 32 31 26 23 20 12 8 3 0 -5 -9 -16 -18 -22 -28 -30 -33 -34 -36 -41 -41 -39 -40 -40 -39 -36 -33 -30 -26 -24 -21 -15 -9 -7 -2 5 10 14 18 20 24 30 34 34 37 37 40 38 39 40 40 35 33 32 27 23 20 16 12 6 3 -4 -7 -12 -17 -22 -24 -29 -30 -34 -36 -39 -41 -40 -39 -40 -39 -36 -34 -32 -27 -24 -22 -18 -13 -7 -4 0 6 11 16 20 24 28 30 34 35 39 39 39 40 40 38 39 34 31 31 26 23 21 14 9 3 -1 -5 -9 -14 -18 -21 -25 -31 -32 -35 -36 -38 -39 -41 -37 -39 -37 -38 -33 -29 -26 -23 -18 -15 -11 -8 -1 4 7 13 16 20 25 29 31 35 38 38 39 40 40 39 38 36 35 32 30 24 21 17 12 6 0 -4 -8 -12 -17 -20 -25 -27 -32 -36 -36 -37 -39 -39 -41 -39 -37 -35 -35 -29 -27 -25 -21 -17 -14 -7 -4 1 5 12 15 19 25 26 31 33 35 37 40 40 39 40 39 38 37 33 28 25 23 18 15 11 5 -1 -6 -10 -13 -17 -23 -26 -29 -33 -36 -37 -40 -40 -40 -41 -38 -37 -36 -34 -29 -28 -23 -19 -14 -10 -6 -1 5 7 13 17 22 26 30 33 35 37 39 38 40 43 39 36 35 35 32 26 23 22 15 12 7 2 -3 -8 -12 -17 -22 -25 -27 -33 -34 -38 -38 -38 -40 -39 -39 -36 -36 -34 -32 -28 -25 -22 -17 -11 -9 -2 2 7 10 16 20 25 28 31 34 36 37 40 40 41 40 38 35 33 33 29 25 24 19 12 10 3 0 -5 -11 -14 -19 -24 -27 -32 -31 -35 -36 -40 -39 -39 -39 -38 -34 -34 -33 -30 -24 -23 -18 -14 -11 -3 0 5 9 16 20 23 27 31 32 34 37 39 40 41 40 37 38 36 33 29 26 22 17 16 9 5 0 -3 -7 -12 -19 -22 -27 -29 -32 -35 -36 -40 -38 -40 -40 -40 -38 -36 -35 -30 -27 -24 -18 -16 -12 -4 0 5 7 11 18 20 24 29 34 34 36 37 39 38 40 37 37 36 34 30 29 24 19 15 11 8 3 -1 -8 -12 -17 -20 -23 -29 -31 -34 -33 -38 -39 -41 -40 -39 -39 -37 -34 -33 -27 -25 -20 -15 -11 -7 -3 2 7 11 18 20 25 27 31 33 36 38 39 41 39 39 37 37 34 33 30 26 21 17 13 7 5 0 -5 -11 -13 -21 -24 -27 -30 -33 -36 -36 -37 -40 -40 -38 -37 -37 -35 -33 -30 -27 -22 -16 -13 -9 -5 1 4 10 15 18 23 26 32 33 35 36 38 39 40 40 40 38 34 34 30 26 23 19 13 10 5 0 -4 -8 -15 -17 -22 -26 -29 -33 -35 -39 -38 -37 -39 -38 -36 -36 -36 -32 -30 -26 -23 -19 -14 -10 -5 -1 5 8 14 16 22 26 30 32 36 37 39 40 41 40 40 39 36 34 29 26 24 19 15 11 8 1 -5 -8 -15 -18 -21 -24 -30 -32 -36 -37 -38 -41 -41 -39 -38 -38 -36 -35 -32 -28 -24 -20 -15 -11 -5 -1 2 8 12 17 21 25 28 29 34 38 38 40 40 40 39 36 36 34 33 29 25 21 15 11 7 1 -5 -8 -13 -18 -22 -26 -28 -31 -34 -36 -40 -41 -38 -40 -38 -36 -37 -35 -32 -30 -25 -21 -15 -12 -6 -2 2 8 11 17 19 24 28 32 33 37 37 39 39 39 40 38 35 36 30 27 23 22 17 12 8 3 -3 -9 -11 -17 -20 -23 -28 -29 -34 -37 -40 -39 -39 -39 -40 -39 -36 -34 -33 -29 -25 -21 -17 -12 -7 -4 2 7 10 17 20 25 28 32 35 35 39 39 40 39 40 38 35 35 30 27 25 21 18 12 9 3 0 -6 -10 -15 -19 -24 -28 -32 -34 -37 -35 -39 -38 -39 -40 -39 -37 -34 -33 -27 -25 -22 -18 -12 -6 -3 1 8 10 15 20 24 27 32 34 36 36 41 40 39 41 37 37 37 33 27 25 21 19 14 10 2 -2 -6 -10 -14 -19 -21 -29 -31 -31 -36 -35 -38 -38 -40 -40 -39 -38 -36 -33 -28 -25 -24 -17 -12 -5 -5 1 4 11 15 21 25 28 33 34 35 36 38 39 40 38 38 36 35 32 29 25 22 17 11 8 3 -1 -7 -8 -15 -19 -24 -27 -32 -33 -35 -38 -37 -38 -39 -39 -37 -37 -36 -34 -30 -27 -22 -17 -12 -9 -3 1 6 9 15 19 25 28 31 32 36 39 39 40 40 39 37 38 35 33 29 25 21 15 13 9 4 -1 -6 -12 -17 -18 -22 -25 -33 -33 -35 -39 -38 -41 -41 -42 -37 -36 -36 -31 -29 -26 -21 -18 -12 -8 -2 2 6 11 16 21 22 27 28 32 37 36 40 40 39 38 39 37 37 32 29 26 23 18 14 7 3 -1 -6 -11 -16 -21 -24 -28 -32 -34 -36 -38 -40 -39 -40 -40 -38 -37 -34 -33 -29 -26 -21 -18 -13 -9 -3 1 5 10 17 20 24 26 32 35 36 37 38 38 41 37 38 36 35 32 28 26 21 19 13 8 2 -2 -6 -12 -16 -21 -25 -27 -31 -34 -37 -38 -40 -39 -39 -39 -37 -36 -34 -32 -29 -25 -21 -19 -12 -7 -4 1 6 10 15 22 23 28 30 34 35 39 38 40 40 40 37 36 35 32 26 24 20 17 11 8 2 -1 -7 -13 -18 -19 -25 -28 -30 -35 -34 -37 -41 -40 -40 -39 -38 -35 -32 -32 -29 -25 -21 -15 -12 -9 -1 3 8 11 15 20 24 28 32 34 35 38 41 39 41 38 38 36 34 32 28 25 19 16 11 8 2 -4 -7 -13 -17 -24 -24 -28 -33 -33 -38 -38 -41 -39 -41 -41 -37 -35 -34 -30 -28 -24 -20 -15 -11 -7 -2 5 7 13 17 20 24 28 32 36 36 37 39 40 38 40 40 35 34 32 27 24 20 18 9 7 1 -4 -9 -14 -18 -21 -24 -29 -33 -34 -37 -39 -38 -40 -40 -40 -37 -36 -33 -31 -27 -22 -18 -14 -10 -5 -1 3 8 14 16 22 28 29 32 35 37 37 40 39 39 41 37 36 34 28 27 22 19 16 9 6 1 -3 -10 -15 -18 -21 -25 -30 -33 -35 -36 -39 -40 -40 -39 -40 -37 -35 -31 -30 -27 -24 -18 -13 -10 -6 -1 7 9 15 19 22 26 30 33 34 37 39 40 38 36 38 35 35 33 30 25 21 17 13 9 3 -2 -6 -9 -15 -19 -23 -28 -32 -33 -35 -38 -39 -40 -40 -39 -38 -37 -35 -32 -30 -25 -20 -17 -13 -7 -3 2 7 10 17 20 26 26 31 32 34 38 39 40 40 37 39 37 34 32 30 24 20 18 13 8 3 -3 -8 -11 -15 -20 -24 -28 -31 -35 -36 -38 -39 -39 -39 -39 -37 -36 -33 -31 -27 -26 -19 -15 -10 -6 -1 2 8 13 18 21 26 27 33 35 39 37 39 40 40 40 37 35 34 30 28 21 20 13 10 7 1 -3 -8 -10 -17 -22 -26 -28 -33 -35 -36 -37 -39 -39 -40 -39 -39 -35 -34 -30 -27 -23 -19 -14 -11 -4 -1 4 9 13 18 23 25 28 33 34 37 39 39 40 41 37 36 33 34 31 27 25 19 13 10 5 -1 -4 -9 -15 -21 -22 -28 -30 -35 -36 -38 -39 -39 -40 -39 -38 -37 -33 -31 -28 -26 -20 -17 -11 -7 -1 1 7 12 16 20 24 29 31 31 37 39 39 39 40 40 37 36 35 31 28 24 21 16 13 7 2 -2 -7 -12 -16 -20 -26 -29 -29 -36 -36 -38 -41 -41 -42 -40 -38 -35 -33 -32 -28 -22 -20 -18 -12 -5 -2 3 10 12 19 21 24 30 30 34 38 40 40 40 38 39 37 36 32 30 28 25 18 16 11 5 -1 -5 -10 -13 -18 -23 -25 -31 -33 -35 -37 -39 -38 -39 -39 -38 -38 -35 -32 -30 -26 -22 -19 -13 -10 -3 -1 5 10 16 19 23 25 33 31 36 35 38 40 42 39 40 35 35 32 29 24 23 16 13 8 3 -2 -8 -13 -16 -20 -23 -26 -32 -35 -34 -37 -40 -39 -41 -38 -39 -36 -33 -30 -28 -24 -21 -18 -11 -7 -3 2 7 10 18 22 25 28 32 35 37 38 41 39 40 39 38 36 32 31 27 24 20 14 12 6 1 -5 -8 -13 -18 -23 -26 -30 -32 -35 -38 -38 -41 -40 -40 -37 -37 -37 -32 -28 -25 -21 -20 -14 -9 -2 0 5 8 13 18 25 27 29 33 35 37 40 39 41 40 38 37 33 31 29 25 22 13 13 9 2 -2 -5 -11 -18 -22 -26 -29 -30 -34 -36 -40 -39 -41 -40 -38 -37 -37 -33 -30 -28 -23 -20 -15 -11 -6 -1 4 8 11 16 21 23 29 32 35 35 37 39 39 40 40 37 35 33 30 28 22 19 15 10 6 0 -5 -7 -15 -17 -22 -26 -28 -33 -34 -37 -38 -40 -40 -39 -37 -36 -35 -34 -29 -27 -20 -18 -11 -8 -3 -1 7 11 14 20 23 27 30 34 35 37 37 39 39 40 38 36 34 31 29 25 21 14 14 8 3 -1 -8 -11 -17 -22 -25 -28 -31 -34 -35 -36 -39 -38 -39 -40 -37 -37 -34 -30 -28 -23 -21 -14 -11 -4 -2 3 8 12 17 21 26 29 32 35 38 38 41 39 40 37 39 35 31 29 28 21 18 14 9 3 -1 -4 -10 -14 -19 -22 -27 -30 -34 -35 -37 -39 -38 -41 -38 -37 -35 -36 -31 -27 -26 -21 -18 -13 -7 -3 0 7 11 14 20 23 30 30 35 37 37 40 39 39 38 37 34 33 30 28 24 22 15 11 6 1 -4 -8 -13 -17 -22 -24 -30 -32 -36 -37 -39 -39 -40 -40 -41 -36 -35 -33 -30 -26 -22 -19 -13 -11 -5 0 7 10 16 20 24 27 28 33 35 38 38 40 39 38 40 38 35 29 30 23 20 17 12 8 2 -2 -6 -11 -17 -20 -24 -28 -32 -33 -37 -38 -38 -39 -38 -38 -37 -36 -33 -31 -27 -22 -20 -17 -10 -4 -3 4 9 12 19 22 26 29 32 35 36 39 39 38 40 41 36 34 31 29 27 21 19 12 7 4 -1 -5 -10 -13 -19 -23 -27 -30 -33 -34 -37 -39 -38 -40 -39 -36 -35 -33 -30 -28 -24 -20 -16 -13 -7 -2 3 8 12 17 20 24 27 31 35 37 38 40 39 40 41 38 35 33 29 26 23 18 12 9 6 -1 -4 -8 -15 -18 -22 -26 -30 -33 -36 -37 -38 -38 -39 -38 -39 -38 -35 -31 -29 -26 -24 -17 -14 -7 -4 1 5 10 16 21 25 27 33 35 37 38 39 38 38 38 36 38 34 29 26 23 20 16 10 5 1 -5 -9 -11 -17 -24 -27 -31 -31 -35 -36 -39 -37 -39 -40 -39 -38 -34 -34 -27 -27 -21 -17 -13 -10 -3 0 6 11 12 19 24 27 30 34 35 38 35 41 37 39 38 35 33 31 27 24 20 15 13 8 3 0 -7 -13 -17 -21 -24 -30 -32 -32 -36 -37 -41 -40 -37 -38 -37 -35 -33 -29 -26 -22 -18 -13 -8 -6 0 3 10 13 19 24 26 30 33 35 36 40 38 40 39 38 35 34 32 28 26 21 16 13 7 4 -1 -7 -10 -14 -18 -25 -26 -30 -33 -36 -38 -40 -41 -38 -39 -37 -36 -33 -31 -28 -22 -18 -15 -9 -5 0 5 10 14 17 20 24 29 34 34 36 38 40 39 39 39 37 33 32 29 26 20 16 13 8 2 -3 -5 -10 -16 -19 -25 -25 -29 -34 -36 -38 -38 -39 -39 -38 -37 -37 -32 -29 -27 -25 -19 -13 -12 -6 -2 3 9 13 17 22 26 29 32 35 36 38 38 40 39 38 36 35 33 30 24 21 16 13 9 3 -2 -4 -11 -17 -20 -24 -27 -32 -33 -36 -37 -38 -39 -40 -42 -38 -37 -34 -33 -28 -22 -21 -15 -12 -4 -3 3 8 13 16 23 25 28 33 35 36 37 39 41 37 38 36 34 31 31 25 22 18 13 11 6 1 -5 -10 -14 -18 -23 -26 -32 -34 -35 -38 -38 -40 -39 -39 -38 -37 -33 -31 -28 -25 -20 -17 -9 -7 -1 2 9 13 18 19 24 28 32 35 35 37 38 39 39 38 38 34 31 28 26 21 19 13 11 5 -1 -7 -10 -13 -18 -23 -28 -31 -33 -36 -37 -38 -38 -40 -39 -38 -36 -34 -31 -26 -25 -20 -16 -12 -7 0 4 8 13 17 20 25 28 32 35 35 38 40 38 40 38 37 35 32 28 27 23 17 14 10 3 1 -4 -10 -16 -19 -24 -26 -31 -34 -33 -36 -37 -40 -40 -38 -37 -36 -33 -30 -28 -25 -22 -16 -11 -6 -1 3 9 12 16 19 25 29 31 35 35 37 39 38 40 39 38 35 31 28 24 21 19 15 8 2 0 -5 -11 -17 -19 -23 -28 -30 -33 -35 -36 -39 -37 -37 -39 -38 -37 -34 -31 -27 -23 -20 -15 -11 -4 -1 3 8 15 18 22 27 29 32 36 36 37 41 39 38 39 37 32 33 28 25 23 18 14 9 5 -1 -7 -10 -15 -17 -24 -29 -29 -33 -34 -36 -39 -39 -39 -40 -37 -34 -34 -30 -25 -23 -19 -15 -11 -5 0 6 9 14 18 22 25 29 34 35 36 38 39 39 39 37 36 33 30 27 26 21 16 11 8 2 -4 -8 -11 -14 -20 -24 -26 -31 -32 -36 -38 -38 -39 -39 -38 -36 -34 -32 -29 -27 -25 -17 -15 -9 -5 1 6 10 14 16 23 26 28 32 36 37 38 38 39 38 37 38 32 31 27 24 20 16 12 5 2 -1 -9 -12 -18 -20 -26 -28 -32 -34 -35 -35 -39 -38 -37 -40 -38 -36 -33 -29 -24 -23 -17 -14 -10 -3 0 5 12 15 20 24 28 31 36 34 38 38 41 39 39 37 36 36 29 26 24 19 16 11 6 2 -4 -9 -14 -18 -22 -26 -28 -32 -34 -37 -38 -39 -39 -37 -38 -38 -36 -33 -30 -27 -22 -16 -13 -6 -5 2 7 12 17 19 25 28 30 34 36 37 37 39 40 40 36 35 33 30 27 23 18 16 9 8 1 -5 -8 -14 -20 -24 -24 -29 -31 -33 -37 -38 -38 -38 -40 -39 -34 -35 -33 -29 -26 -22 -17 -13 -5 -3 5 7 13 18 20 25 30 32 35 36 39 38 38 38 38 34 35 31 30 26 21 17 13 8 3 0 -6 -10 -16 -21 -22 -28 -30 -33 -37 -38 -40 -39 -39 -39 -38 -36 -33 -30 -26 -23 -19 -15 -10 -4 -1 4 9 12 18 22 28 29 32 34 36 38 37 41 38 39 36 33 32 28 24 21 15 13 7 2 -3 -7 -12 -15 -20 -26 -29 -31 -34 -36 -38 -38 -39 -40 -38 -36 -36 -31 -29 -27 -23 -18 -14 -9 -3 0 4 11 13 20 23 27 29 33 36 37 40 39 41 38 38 35 33 32 28 23 18 16 10 9 2 -4 -9 -13 -19 -22 -28 -29 -32 -32 -36 -39 -39 -41 -39 -37 -36 -35 -30 -28 -24 -22 -17 -11 -7 -2 3 6 11 18 21 25 28 32 34 36 39 39 40 38 37 37 34 33 30 25 22 18 12 9 5 -1 -5 -11 -16 -20 -23 -28 -32 -31 -38 -37 -40 -40 -41 -38 -38 -34 -33 -31 -27 -24 -19 -15 -10 -5 -2 3 10 14 18 23 26 30 33 32 38 38 40 39 39 38 35 34 30 29 25 20 17 12 7 2 -4 -8 -11 -17 -21 -25 -29 -32 -34 -36 -36 -40 -40 -39 -38 -37 -33 -30 -29 -26 -21 -18 -13 -9 -3 1 5 12 16 20 25 27 30 34 34 39 38 40 38 38 37 35 33 28 26 23 17 13 9 4 0 -4 -11 -13 -18 -23 -26 -29 -32 -37 -36 -38 -40 -41 -39 -36 -35 -33 -29 -28 -22 -21 -16 -11 -7 1 2 9 13 17 22 26 27 31 36 39 38 38 40 36 39 38 33 31 27 26 22 18 12 9 4 -1 -4 -10 -16 -19 -24 -28 -31 -34 -34 -38 -38 -40 -40 -38 -35 -36 -30 -28 -25 -20 -19 -14 -8 -4 2 5 10 14 19 24 26 29 32 35 37 38 37 40 39 37 33 33 30 25 23 18 16 9 3 1 -4 -9 -13 -18 -21 -25 -30 -32 -35 -36 -38 -40 -39 -39 -36 -35 -33 -29 -28 -25 -20 -16 -11 -6 -2 3 8 13 18 23 26 29 32 34 35 37 39 37 39 37 35 33 32 30 26 20 17 12 9 1 -4 -7 -11 -15 -21 -23 -26 -31 -35 -35 -38 -37 -39 -37 -39 -36 -34 -33 -29 -25 -23 -18 -14 -10 -3 1 6 10 13 19 22 27 30 34 33 37 38 38 40 37 36 35 33 30 25 20 20 14 9 4 1 -3 -9 -15 -17 -23 -27 -30 -33 -36 -37 -39 -40 -38 -40 -37 -35 -33 -30 -27 -22 -19 -14 -12 -6 -2 6 7 13 18 20 25 29 33 33 36 38 36 41 40 39 36 34 33 29 25 21 17 11 8 2 0 -8 -12 -16 -22 -26 -29 -31 -34 -36 -38 -38 -40 -37 -37 -36 -34 -32 -29 -26 -22 -16 -11 -8 -6 2 6 10 17 20 21 28 30 33 34 39 40 37 37 39 36 34 29 30 26 22 19 13 9 3 0 -5 -11 -15 -21 -21 -26 -30 -35 -34 -38 -38 -41 -38 -36 -36 -34 -33 -29 -27 -25 -19 -16 -10 -4 -1 5 9 14 18 24 27 29 32 35 38 39 40 37 39 39 35 32 31 28 24 19 15 10 5 1 -5 -9 -13 -17 -22 -26 -30 -31 -35 -37 -37 -40 -39 -39 -37 -36 -33 -30 -28 -25 -20 -15 -12 -5 -2 4 8 11 18 22 24 30 30 34 35 37 38 38 39 37 38 33 32 28 25 20 16 13 7 4 -1 -7 -10 -18 -21 -25 -28 -31 -33 -36 -37 -39 -38 -40 -39 -35 -34 -33 -26 -24 -20 -19 -12 -8 -3 1 5 10 16 19 23 26 30 34 34 38 38 39 39 38 38 34 32 30 26 21 18 13 8 3 0 -6 -10 -15 -20 -23 -27 -30 -31 -35 -38 -38 -39 -40 -38 -38 -34 -33 -29 -27 -24 -18 -15 -8 -4 0 3 9 16 18 23 25 28 33 35 37 38 38 39 38 35 37 33 31 25 22 18 14 10 4 1 -6 -7 -14 -19 -22 -27 -29 -32 -34 -37 -36 -37 -39 -38 -36 -35 -33 -32 -27 -23 -22 -15 -10 -5 -1 4 8 14 18 22 27 29 31 35 36 39 39 39 37 39 36 32 29 27 24 21 17 11 7 2 -3 -8 -12 -18 -24 -25 -29 -31 -34 -34 -38 -36 -37 -37 -38 -35 -33 -29 -28 -25 -21 -16 -10 -7 -4 2 9 13 17 20 26 29 31 36 38 39 37 40 38 36 34 33 32 29 25 20 17 12 8 2 -1 -7 -15 -15 -18 -25 -28 -31 -32 -35 -36 -39 -38 -39 -37 -36 -34 -31 -29 -26 -21 -17 -13 -8 -3 3 8 11 14 20 25 27 32 34 36 37 36 39 36 40 36 35 32 28 26 21 18 12 8 4 -1 -7 -10 -13 -20 -24 -29 -31 -32 -34 -37 -39 -38 -39 -38 -36 -34 -32 -29 -25 -23 -18 -11 -9 -3 1 7 11 14 20 24 28 29 33 36 38 38 39 38 36 35 36 32 29 27 20 15 14 10 4 0 -5 -10 -15 -18 -23 -26 -30 -34 -35 -38 -37 -38 -39 -36 -35 -36 -31 -30 -28 -22 -18 -13 -9 -3 0 4 10 14 20 23 26 30 33 33 35 37 39 40 38 37 34 33 30 27 23 17 14 9 4 -2 -5 -9 -14 -18 -22 -27 -31 -31 -36 -37 -38 -38 -38 -37 -37 -36 -32 -28 -26 -24 -19 -14 -8 -4 0 4 10 13 19 24 28 30 33 36 36 39 38 38 39 36 36 33 30 28 23 19 15 9 6 0 -5 -8 -14 -18 -21 -25 -30 -32 -34 -36 -38 -39 -38 -38 -36 -35 -31 -30 -26 -24 -17 -14 -11 -5 -2 3 8 14 19 23 26 30 32 33 35 37 38 39 39 35 34 32 29 27 24 17 15 12 5 1 -5 -9 -15 -18 -22 -25 -30 -33 -34 -36 -39 -39 -40 -39 -36 -34 -34 -29 -27 -24 -18 -16 -9 -6 -1 5 8 13 17 23 26 29 32 34 35 39 39 38 40 36 35 32 30 26 23 19 12 9 5 0 -5 -9 -15 -16 -21 -27 -28 -31 -34 -36 -37 -39 -39 -36 -38 -34 -32 -29 -28 -26 -19 -16 -9 -5 -2 6 9 12 17 23 24 29 31 35 36 36 38 39 37 36 36 32 29 27 24 18 14 10 5 1 -5 -10 -14 -17 -22 -26 -31 -32 -36 -35 -37 -39 -39 -38 -37 -34 -33 -30 -27 -23 -19 -15 -10 -5 1 2 10 13 18 22 27 29 32 33 37 38 37 36 38 38 37 32 29 27 22 19 15 9 4 1 -5 -10 -13 -18 -23 -26 -29 -34 -34 -37 -37 -39 -38 -39 -35 -36 -34 -30 -27 -26 -18 -15 -9 -5 -1 4 7 14 19 22 27 31 32 36 38 39 37 38 38 36 35 32 30 26 20 18 14 7 6 1 -5 -11 -14 -20 -23 -26 -28 -33 -35 -38 -38 -38 -40 -39 -37 -33 -34 -29 -25 -21 -18 -13 -10 -4 0 7 9 14 19 24 27 30 32 35 36 40 38 39 38 36 36 33 32 26 21 16 16 11 6 -1 -6 -12 -13 -19 -22 -27 -30 -32 -35 -36 -36 -39 -38 -38 -35 -35 -33 -29 -25 -22 -18 -15 -8 -5 0 6 10 15 18 22 27 31 32 34 36 38 37 37 39 38 34 31 29 25 22 18 14 9 5 -2 -8 -13 -17 -20 -23 -28 -30 -34 -35 -36 -37 -39 -38 -38 -37 -33 -32 -27 -26 -22 -17 -13 -7 -3 2 6 11 18 21 24 28 31 32 35 38 38 38 38 38 37 34 31 29 26 19 16 11 6 2 -3 -7 -12 -16 -20 -24 -28 -31 -34 -37 -38 -40 -39 -37 -38 -35 -34 -31 -29 -24 -21 -16 -12 -6 0 2 7 11 16 22 25 28 30 33 36 37 40 38 37 37 34 33 31 27 24 19 17 10 8 1 -4 -8 -13 -17 -22 -24 -28 -31 -33 -36 -40 -38 -38 -37 -38 -33 -33 -30 -28 -23 -19 -15 -10 -5 -2 3 8 12 19 23 26 31 32 34 36 37 39 39 38 37 35 33 30 26 24 17 15 11 5 1 -4 -10 -16 -18 -23 -25 -28 -34 -36 -35 -37 -37 -40 -37 -36 -34 -31 -33 -24 -23 -18 -15 -10 -7 0 5 10 14 18 22 25 29 32 34 37 36 39 38 37 35 34 33 28 27 21 17 13 10 6 1 -4 -10 -16 -19 -24 -27 -30 -31 -35 -39 -39 -38 -37 -39 -37 -34 -32 -28 -26 -19 -18 -13 -7 -3 2 6 13 14 19 24 28 32 33 35 36 38 37 39 38 35 35 31 27 24 20 16 11 7 3 -3 -6 -11 -16 -21 -24 -28 -30 -32 -36 -38 -37 -40 -39 -36 -36 -34 -31 -28 -24 -21 -15 -10 -7 -4 2 7 12 16 21 25 29 32 35 36 37 38 38 39 37 35 33 31 28 23 18 15 9 6 1 -4 -11 -12 -19 -20 -26 -29 -31 -34 -38 -38 -37 -39 -39 -37 -34 -32 -28 -27 -23 -18 -14 -13 -6 -1 4 9 13 19 24 25 29 32 35 35 37 38 38 40 37 34 32 29 26 22 18 12 9 3 -1 -7 -9 -16 -19 -23 -28 -30 -34 -35 -35 -39 -36 -38 -37 -36 -33 -31 -28 -25 -20 -18 -12 -9 -4 2 6 10 14 19 22 27 30 33 35 35 36 37 37 36 35 33 29 28 25 20 17 10 7 2 -1 -8 -14 -18 -21 -23 -28 -32 -34 -34 -37 -38 -37 -38 -36 -36 -34 -31 -27 -23 -21 -15 -11 -7 -1 3 9 12 17 20 27 27 32 35 35 37 35 39 37 36 35 32 29 27 22 20 14 8 4 0 -5 -9 -14 -17 -23 -27 -29 -32 -35 -37 -41 -37 -38 -36 -37 -35 -32 -28 -25 -20 -17 -14 -9 -6 0 6 12 15 19 22 27 28 33 32 36 37 39 39 37 36 33 33 27 26 20 17 12 8 3 -4 -9 -12 -17 -21 -24 -28 -32 -33 -35 -37 -38 -40 -35 -36 -36 -34 -29 -27 -25 -19 -17 -11 -7 -2 2 6 12 18 21 25 29 35 35 34 37 37 38 37 35 35 32 30 29 24 19 14 11 6 1 -4 -11 -12 -19 -23 -26 -29 -30 -34 -37 -39 -38 -37 -37 -37 -33 -30 -29 -25 -22 -18 -13 -10 -3 -1 4 10 16 19 25 26 30 33 36 36 37 37 37 36 35 34 30 26 24 21 16 13 9 2 -4 -8 -12 -16 -20 -24 -27 -31 -34 -36 -39 -38 -37 -36 -36 -34 -33 -30 -27 -24 -21 -16 -10 -6 -2 2 8 12 17 24 25 29 33 34 36 37 39 39 38 36 34 32 28 29 23 20 14 10 5 2 -5 -9 -14 -16 -22 -25 -31 -30 -34 -37 -36 -38 -38 -38 -36 -33 -31 -29 -24 -21 -18 -12 -11 -3 2 7 10 14 19 23 27 29 35 36 39 37 38 38 37 36 34 29 28 25 19 16 12 6 4 -2 -7 -11 -16 -19 -24 -27 -30 -32 -34 -37 -37 -38 -38 -37 -33 -32 -31 -26 -22 -19 -16 -9 -6 0 2 8 12 18 23 25 29 31 34 35 36 38 38 37 37 33 30 30 27 21 19 12 9 4 0 -6 -10 -15 -18 -23 -26 -29 -31 -34 -38 -39 -39 -38 -36 -36 -33 -30 -28 -24 -21 -15 -12 -8 -4 1 6 11 17 19 24 28 30 32 37 37 36 39 38 37 35 34 32 27 24 20 16 11 6 2 -4 -9 -14 -17 -19 -23 -30 -34 -36 -37 -37 -38 -37 -36 -33 -34 -32 -30 -28 -22 -16 -13 -9 -5 0 4 8 14 19 24 26 30 33 34 35 37 38 36 36 37 33 30 27 25 19 17 14 9 3 -2 -5 -12 -17 -22 -25 -30 -31 -33 -34 -37 -38 -37 -39 -35 -35 -33 -31 -27 -23 -20 -15 -10 -6 -2 3 11 14 17 21 24 30 31 34 35 39 36 36 36 35 34 30 28 25 20 18 14 9 4 -1 -6 -9 -14 -18 -24 -27 -29 -32 -34 -36 -36 -35 -39 -38 -38 -31 -31 -30 -25 -21 -17 -11 -8 -3 2 7 10 15 20 24 27 31 33 35 37 38 39 37 37 35 31 32 26 25 19 16 11 7 1 -5 -9 -14 -17 -21 -24 -28 -32 -32 -36 -38 -38 -36 -35 -35 -35 -30 -30 -25 -22 -18 -13 -8 -3 2 5 11 15 19 23 26 30 32 35 37 36 38 37 38 36 32 31 26 25 19 16 12 7 4 -1 -8 -13 -17 -20 -24 -27 -32 -32 -36 -38 -36 -38 -37 -35 -36 -32 -31 -27 -21 -17 -13 -10 -4 -1 2 9 13 19 22 26 29 32 34 37 36 40 38 38 36 36 31 28 25 21 19 13 5 4 -1 -8 -11 -16 -20 -23 -27 -28 -32 -35 -36 -37 -37 -37 -34 -35 -33 -30 -28 -22 -18 -15 -10 -7 -1 2 8 13 16 24 26 29 33 35 34 37 38 37 37 36 34 32 29 26 21 18 15 8 4 -2 -6 -11 -13 -18 -23 -28 -30 -33 -33 -36 -38 -37 -38 -38 -38 -33 -30 -28 -24 -19 -16 -11 -7 -3 3 7 13 17 21 24 29 30 32 35 36 36 36 36 36 34 32 28 25 23 20 15 9 5 -1 -6 -9 -12 -19 -21 -27 -27 -32 -35 -36 -37 -39 -39 -34 -36 -35 -31 -29 -23 -22 -16 -11 -7 -4 2 7 12 17 19 21 28 30 34 35 37 37 38 35 36 35 32 29 25 22 19 13 10 6 0 -5 -7 -14 -20 -22 -24 -29 -32 -32 -36 -36 -36 -37 -36 -35 -34 -31 -29 -26 -21 -17 -13 -10 -3 2 6 11 16 18 23 27 28 32 35 36 35 38 38 35 34 31 31 27 23 18 16 10 7 1 -3 -8 -12 -16 -22 -24 -30 -33 -33 -37 -36 -37 -36 -37 -36 -33 -32 -30 -26 -20 -19 -14 -8 -3 1 3 11 14 19 24 27 29 32 35 35 37 37 36 36 34 31 29 27 24 19 15 12 7 1 -4 -8 -13 -16 -21 -25 -27 -32 -33 -35 -37 -37 -38 -37 -36 -34 -31 -27 -26 -20 -18 -13 -9 -4 1 4 10 15 18 24 26 31 32 33 37 36 39 37 37 35 33 31 28 25 19 15 9 8 2 -3 -7 -10 -16 -21 -25 -27 -30 -34 -34 -37 -37 -39 -37 -37 -35 -30 -29 -29 -22 -17 -13 -10 -5 0 4 9 13 17 23 26 30 31 35 34 38 37 36 37 36 34 29 27 24 21 16 12 6 2 -3 -7 -13 -16 -21 -24 -29 -30 -33 -37 -35 -40 -38 -36 -37 -35 -32 -28 -25 -21 -18 -13 -9 -4 0 5 10 13 19 23 27 30 31 34 36 37 37 38 36 34 33 30 28 26 19 16 11 7 2 -4 -8 -12 -16 -20 -23 -29 -31 -34 -34 -35 -36 -37 -36 -36 -33 -31 -29 -26 -22 -18 -13 -7 -4 -1 6 9 15 21 23 25 30 32 35 36 36 38 38 36 35 32 29 27 23 20 14 11 7 1 -4 -8 -14 -17 -20 -25 -29 -30 -34 -35 -36 -37 -37 -36 -35 -35 -32 -28 -24 -20 -18 -13 -7 -4 1 6 12 14 19 23 27 30 33 34 38 36 37 36 38 35 33 29 28 24 20 15 12 6 2 -4 -8 -12 -16 -22 -27 -28 -30 -34 -35 -36 -36 -38 -38 -35 -33 -31 -28 -25 -22 -19 -13 -9 -4 3 7 9 16 19 23 30 28 33 35 36 37 38 37 37 34 31 29 25 22 20 15 9 5 0 -4 -10 -12 -17 -24 -25 -29 -33 -35 -36 -36 -38 -36 -35 -34 -34 -31 -29 -24 -19 -17 -11 -8 -2 4 6 10 16 20 22 28 30 33 37 36 38 38 37 36 32 34 28 25 24 19 16 9 4 0 -4 -10 -13 -18 -21 -26 -29 -32 -35 -36 -38 -37 -38 -36 -34 -32 -32 -29 -25 -19 -16 -11 -8 -2 3 7 11 18 21 24 27 31 33 34 35 38 35 37 34 32 31 29 24 21 16 13 8 4 -1 -6 -10 -13 -17 -23 -26 -30 -31 -34 -35 -35 -37 -34 -37 -35 -32 -32 -27 -24 -20 -16 -11 -7 -1 2 8 12 16 22 26 28 29 35 36 36 37 36 37 34 31 29 27 27 22 18 13 7 3 -2 -5 -12 -14 -19 -25 -25 -30 -33 -35 -37 -37 -37 -36 -37 -33 -31 -31 -24 -21 -18 -13 -9 -3 1 3 9 13 17 22 26 29 34 35 35 37 37 36 36 34 34 31 28 24 22 14 10 7 2 -2 -7 -11 -15 -21 -26 -28 -32 -32 -34 -34 -37 -36 -35 -38 -36 -31 -29 -23 -19 -18 -13 -10 -5 1 6 9 13 19 23 27 30 33 34 37 37 35 37 35 34 31 30 26 21 19 15 11 3 1 -7 -8 -13 -18 -22 -26 -29 -32 -33 -35 -36 -39 -37 -37 -35 -32 -31 -27 -24 -20 -15 -13 -8 -3 1 8 12 18 20 24 27 30 32 33 37 36 37 35 36 34 31 28 25 23 19 13 10 4 -3 -5 -9 -14 -19 -20 -26 -29 -32 -32 -37 -37 -38 -38 -37 -36 -32 -30 -26 -24 -21 -16 -12 -6 -1 4 9 14 16 21 25 29 30 33 34 38 37 37 35 34 30 32 29 25 21 16 13 7 3 -2 -7 -10 -18 -20 -23 -28 -29 -33 -34 -36 -37 -36 -37 -35 -35 -32 -27 -27 -22 -18 -14 -9 -3 0 6 11 13 18 22 27 31 32 35 35 37 37 36 36 33 33 29 27 23 19 15 12 5 1 -4 -10 -13 -18 -22 -25 -28 -29 -33 -35 -37 -36 -38 -37 -34 -33 -29 -29 -22 -20 -17 -13 -9 -3 3 7 12 16 19 25 29 28 32 34 37 37 37 35 34 33 31 28 25 23 18 15 9 5 0 -3 -9 -14 -18 -21 -25 -28 -32 -33 -34 -38 -37 -38 -35 -35 -32 -30 -25 -25 -20 -15 -10 -6 1 1 8 13 18 21 24 28 32 32 35 35 36 37 38 34 32 30 30 24 21 16 11 7 4 -5 -6 -13 -16 -19 -24 -26 -30 -32 -35 -37 -37 -35 -37 -36 -34 -32 -30 -26 -19 -17 -13 -7 -4 2 5 9 16 19 23 27 29 34 33 36 37 36 37 34 35 33 30 25 22 19 14 9 4 2 -4 -9 -12 -18 -21 -23 -30 -31 -33 -36 -37 -36 -38 -36 -33 -32 -30 -25 -23 -20 -15 -10 -6 -3 3 9 13 18 20 24 28 30 34 36 36 36 35 35 34 31 30 28 25 21 15 12 8 3 -2 -5 -11 -14 -20 -24 -28 -28 -32 -34 -38 -34 -35 -36 -35 -33 -31 -29 -25 -21 -18 -15 -8 -5 0 6 9 14 17 22 27 29 31 35 35 37 36 36 35 33 32 29 27 22 18 13 10 6 0 -4 -7 -14 -19 -21 -26 -29 -31 -33 -34 -37 -36 -36 -37 -33 -33 -29 -27 -22 -21 -15 -12 -7 -2 3 7 11 17 19 25 27 32 34 35 36 37 36 35 34 32 33 28 24 20 16 13 8 1 -2 -6 -12 -14 -19 -24 -27 -30 -33 -34 -36 -37 -37 -36 -34 -35 -31 -30 -27 -21 -16 -13 -10 -2 1 5 10 14 19 21 25 30 32 34 34 35 35 35 35 32 31 28 25 22 18 14 12 4 0 -5 -9 -13 -18 -20 -26 -29 -31 -33 -34 -36 -36 -38 -36 -34 -33 -30 -27 -25 -20 -16 -10 -5 1 4 7 13 16 21 23 30 32 32 35 36 36 37 36 35 32 30 27 24 21 13 12 6 3 -3 -8 -10 -16 -21 -23 -27 -30 -33 -34 -34 -35 -36 -36 -34 -32 -31 -28 -24 -22 -19 -13 -8 -2 1 7 11 14 18 24 28 28 33 34 35 37 36 34 34 35 31 26 24 21 18 13 9 5 -1 -5 -12 -13 -17 -23 -25 -30
0.000000 0.029995 0.059978 0.089951 0.119914 0.149865 0.179806 0.209736 0.239655 0.269564 0.299462 0.329349 0.359226 0.389092 0.418947 0.448792 0.478626 0.508449 0.538262 0.568064 0.597855 0.627636 0.657407 0.687167 0.716916 0.746655 0.776383 0.806101 0.835809 0.865505 0.895192 0.924868 0.954533 0.984188 1.013833 1.043467 1.073091 1.102704 1.132307 1.161900 1.191482 1.221054 1.250616 1.280167 1.309708 1.339239 1.368759 1.398269 1.427769 1.457258 1.486738 1.516207 1.545666 1.575114 1.604552 1.633981 1.663399 1.692806 1.722204 1.751592 1.780969 1.810336 1.839693 1.869040 1.898377 1.927704 1.957020 1.986327 2.015624 2.044910 2.074187 2.103453 2.132709 2.161956 2.191192 2.220418 2.249635 2.278841 2.308038 2.337224 2.366401 2.395568 2.424724 2.453871 2.483008 2.512135 2.541252 2.570360 2.599457 2.628545 2.657622 2.686690 2.715748 2.744797 2.773835 2.802864 2.831883 2.860892 2.889891 2.918881 2.947861 2.976831 3.005791 3.034742 3.063683 3.092614 3.121536 3.150448 3.179350 3.208243 3.237126 3.265999 3.294863 3.323717 3.352562 3.381397 3.410222 3.439038 3.467844 3.496641 3.525428 3.554206 3.582974 3.611732 3.640481 3.669221 3.697951 3.726672 3.755383 3.784084 3.812776 3.841459 3.870132 3.898796 3.927451 3.956096 3.984731 4.013358 4.041975 4.070582 4.099180 4.127769 4.156349 4.184919 4.213480 4.242031 4.270573 4.299106 4.327630 4.356144 4.384649 4.413145 4.441631 4.470109 4.498577 4.527036 4.555485 4.583926 4.612357 4.640779 4.669192 4.697596 4.725990 4.754375 4.782752 4.811119 4.839477 4.867826 4.896165 4.924496 4.952818 4.981130 5.009433 5.037728 5.066013 5.094289 5.122556 5.150815 5.179064 5.207304 5.235535 5.263757 5.291970 5.320174 5.348370 5.376556 5.404733 5.432901 5.461061 5.489211 5.517353 5.545486 5.573609 5.601724 5.629830 5.657927 5.686015 5.714095 5.742165 5.770227 5.798280 5.826324 5.854359 5.882385 5.910403 5.938412 5.966412 5.994403 6.022385 6.050359 6.078324 6.106280 6.134228 6.162166 6.190096 6.218018 6.245930 6.273834 6.301729 6.329616 6.357494 6.385363 6.413223 6.441075 6.468919 6.496753 6.524579 6.552397 6.580205 6.608006 6.635797 6.663580 6.691355 6.719121 6.746878 6.774627 6.802367 6.830099 6.857822 6.885536 6.913242 6.940940 6.968629 6.996310 7.023982 7.051646 7.079301 7.106948 7.134586 7.162216 7.189837 7.217450 7.245055 7.272651 7.300239 7.327818 7.355389 7.382952 7.410506 7.438052 7.465590 7.493119 7.520640 7.548152 7.575657 7.603152 7.630640 7.658119 7.685590 7.713053 7.740507 7.767953 7.795391 7.822821 7.850242 7.877655 7.905060 7.932457 7.959845 7.987225 8.014597 8.041961 8.069317 8.096664 8.124003 8.151334 8.178657 8.205972 8.233279 8.260577 8.287868 8.315150 8.342424 8.369690 8.396948 8.424197 8.451439 8.478673 8.505898 8.533116 8.560325 8.587526 8.614720 8.641905 8.669082 8.696251 8.723412 8.750566 8.777711 8.804848 8.831977 8.859098 8.886211 8.913317 8.940414 8.967503 8.994585 9.021658 9.048724 9.075781 9.102831 9.129873 9.156906 9.183932 9.210950 9.237961 9.264963 9.291957 9.318944 9.345922 9.372893 9.399856 9.426811 9.453759 9.480698 9.507630 9.534554 9.561470 9.588378 9.615279 9.642171 9.669056 9.695933 9.722803 9.749664 9.776518 9.803364 9.830203 9.857033 9.883856 9.910672 9.937479 9.964279 9.991071 10.017855 10.044632 10.071401 10.098163 10.124916 10.151662 10.178401 10.205132 10.231855 10.258570 10.285278 10.311979 10.338671 10.365356 10.392034 10.418704 10.445366 10.472021 10.498668 10.525307 10.551939 10.578564 10.605181 10.631790 10.658392 10.684986 10.711573 10.738152 10.764724 10.791289 10.817845 10.844395 10.870936 10.897471 10.923998 10.950517 10.977029 11.003534 11.030031 11.056520 11.083002 11.109477 11.135944 11.162404 11.188857 11.215302 11.241740 11.268170 11.294593 11.321009 11.347417 11.373818 11.400211 11.426597 11.452976 11.479347 11.505712 11.532068 11.558418 11.584760 11.611095 11.637422 11.663743 11.690056 11.716361 11.742660 11.768951 11.795235 11.821511 11.847781 11.874043 11.900298 11.926545 11.952786 11.979019 12.005245 12.031463 12.057675 12.083879 12.110076 12.136266 12.162449 12.188625 12.214793 12.240954 12.267108 12.293255 12.319395 12.345528 12.371653 12.397772 12.423883 12.449987 12.476084 12.502174 12.528257 12.554332 12.580401 12.606463 12.632517 12.658564 12.684605 12.710638 12.736664 12.762683 12.788696 12.814701 12.840699 12.866690 12.892674 12.918651 12.944621 12.970584 12.996540 13.022489 13.048431 13.074366 13.100294 13.126215 13.152129 13.178036 13.203936 13.229830 13.255716 13.281595 13.307468 13.333333 13.359192 13.385044 13.410888 13.436726 13.462557 13.488381 13.514199 13.540009 13.565812 13.591609 13.617399 13.643182 13.668958 13.694727 13.720489 13.746245 13.771993 13.797735 13.823470 13.849198 13.874920 13.900634 13.926342 13.952043 13.977737 14.003425 14.029105 14.054779 14.080446 14.106107 14.131760 14.157407 14.183047 14.208680 14.234307 14.259927 14.285540 14.311147 14.336746 14.362339 14.387926 14.413505 14.439078 14.464644 14.490204 14.515757 14.541303 14.566843 14.592375 14.617902 14.643421 14.668934 14.694441 14.719940 14.745433 14.770920 14.796399 14.821873 14.847339 14.872799 14.898252 14.923699 14.949139 14.974573 15.000000 15.025420 15.050834 15.076242 15.101642 15.127037 15.152424 15.177805 15.203180 15.228548 15.253909 15.279264 15.304613 15.329955 15.355290 15.380619 15.405942 15.431258 15.456567 15.481870 15.507167 15.532457 15.557740 15.583017 15.608288 15.633552 15.658810 15.684061 15.709306 15.734545 15.759777 15.785002 15.810221 15.835434 15.860640 15.885840 15.911034 15.936221 15.961402 15.986576 16.011744 16.036906 16.062061 16.087210 16.112353 16.137489 16.162619 16.187742 16.212859 16.237970 16.263074 16.288173 16.313264 16.338350 16.363429 16.388502 16.413569 16.438629 16.463683 16.488731 16.513772 16.538807 16.563836 16.588859 16.613875 16.638885 16.663889 16.688886 16.713878 16.738863 16.763842 16.788814 16.813781 16.838741 16.863695 16.888643 16.913584 16.938519 16.963448 16.988371 17.013288 17.038199 17.063103 17.088001 17.112893 17.137779 17.162659 17.187532 17.212400 17.237261 17.262116 17.286965 17.311808 17.336645 17.361475 17.386300 17.411118 17.435930 17.460736 17.485536 17.510330 17.535118 17.559900 17.584675 17.609445 17.634208 17.658966 17.683717 17.708462 17.733201 17.757935 17.782662 17.807383 17.832098 17.856807 17.881510 17.906207 17.930897 17.955582 17.980261 18.004934 18.029601 18.054262 18.078917 18.103565 18.128208 18.152845 18.177476 18.202101 18.226720 18.251333 18.275940 18.300541 18.325136 18.349725 18.374309 18.398886 18.423457 18.448023 18.472582 18.497136 18.521683 18.546225 18.570761 18.595291 18.619815 18.644333 18.668845 18.693352 18.717852 18.742347 18.766835 18.791318 18.815795 18.840266 18.864731 18.889191 18.913644 18.938092 18.962534 18.986970 19.011400 19.035824 19.060243 19.084656 19.109062 19.133463 19.157859 19.182248 19.206632 19.231010 19.255382 19.279748 19.304108 19.328463 19.352812 19.377155 19.401493 19.425824 19.450150 19.474470 19.498784 19.523093 19.547396 19.571693 19.595984 19.620270 19.644550 19.668824 19.693093 19.717355 19.741612 19.765864 19.790109 19.814349 19.838584 19.862812 19.887035 19.911252 19.935464 19.959670 19.983870
