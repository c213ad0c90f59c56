1 35 -21 -22 33 0 -35 19 21 -34 1 33 -21 -21 32 0 -34 23 21 -34 1 34 -20 -21 34 1 -33 21 20 -33 0 35 -21 -20 34 0 -33 20 20 -35 2 34 -21 -20 34 -2 -33 21 21 -35 0 35 -20 -22 33 -1 -33 22 21 -35 1 35 -22 -22 33 0 -35 22 19 -34 1 34 -21 -19 36 -2 -34 23 17 -34 2 32 -22 -20 32 -2 -34 22 19 -33 2 33 -22 -21 36 -3 -33 22 18 -35 4 34 -24 -19 34 -3 -34 24 17 -35 2 32 -23 -18 35 -2 -32 22 19 -37 4 35 -24 -18 35 -4 -33 23 19 -34 4 33 -24 -16 36 -4 -33 24 16 -34 6 32 -26 -16 37 -4 -33 25 15 -37 6 32 -25 -15 36 -5 -32 25 16 -33 7 30 -26 -14 35 -6 -32 28 16 -35 9 31 -27 -13 35 -6 -31 26 14 -36 8 31 -26 -16 35 -9 -29 26 13 -37 8 31 -27 -11 35 -9 -29 29 12 -35 9 31 -28 -12 36 -10 -28 29 11 -35 10 27 -28 -11 37 -13 -32 30 11 -34 13 29 -29 -10 36 -14 -28 29 9 -35 14 27 -28 -9 37 -13 -27 31 10 -35 15 25 -32 -6 36 -16 -27 31 8 -35 16 25 -31 -7 35 -14 -26 32 5 -36 18 27 -32 -5 37 -17 -24 33 4 -34 20 26 -35 -2 36 -19 -24 34 4 -34 19 23 -33 -2 34 -20 -23 34 4 -36 21 22 -34 1 36 -21 -22 33 0 -33 21 22 -34 1 35 -22 -21 34 -1 -34 22 20 -36 4 34 -24 -20 36 -4 -34 24 18 -35 4 33 -25 -16 36 -5 -31 23 17 -35 7 32 -26 -15 36 -6 -35 27 14 -35 8 32 -27 -14 36 -8 -31 27 16 -35 7 31 -30 -13 36 -10 -30 28 10 -36 11 31 -30 -12 36 -11 -30 29 11 -36 13 28 -31 -10 36 -14 -27 31 9 -36 14 26 -31 -7 36 -16 -27 31 5 -37 15 26 -31 -6 36 -18 -24 35 3 -36 19 25 -33 -5 35 -18 -22 34 2 -36 18 22 -33 -1 34 -19 -23 36 0 -34 22 21 -34 1 34 -23 -22 34 -1 -33 25 22 -35 4 32 -24 -16 36 -4 -33 23 16 -37 3 33 -25 -16 36 -8 -31 27 17 -35 8 31 -28 -15 37 -8 -31 30 14 -36 10 30 -30 -13 37 -12 -30 31 10 -35 12 30 -30 -11 38 -14 -30 31 8 -38 14 28 -30 -6 37 -15 -29 32 6 -39 18 26 -34 -5 35 -18 -24 33 2 -35 19 24 -34 -3 34 -20 -23 35 1 -35 20 20 -34 0 36 -23 -20 34 -2 -37 23 20 -36 3 33 -24 -19 37 -6 -32 24 16 -35 5 31 -26 -16 35 -8 -32 27 13 -35 8 32 -30 -12 35 -11 -29 29 10 -37 11 30 -31 -10 37 -15 -28 30 9 -37 14 25 -32 -8 35 -16 -28 33 6 -36 17 27 -32 -5 36 -20 -24 34 4 -36 18 23 -33 -1 36 -20 -20 35 -1 -34 25 20 -37 4 35 -24 -20 34 -3 -33 24 18 -36 6 33 -24 -17 36 -7 -33 27 16 -35 7 33 -28 -12 36 -10 -30 30 12 -37 11 30 -32 -12 37 -13 -29 29 10 -37 13 29 -31 -6 37 -15 -27 33 6 -36 18 24 -34 -4 36 -20 -26 33 3 -36 21 21 -35 0 33 -23 -23 36 -1 -35 23 20 -35 4 35 -24 -18 37 -3 -35 26 17 -36 6 32 -27 -15 37 -9 -33 27 12 -37 9 29 -31 -12 36 -9 -29 30 10 -38 13 28 -31 -9 38 -14 -25 31 7 -37 15 25 -35 -5 39 -17 -23 35 1 -35 20 23 -36 -3 37 -20 -21 35 -1 -36 24 20 -36 3 34 -24 -19 37 -5 -33 25 18 -35 7 30 -28 -14 37 -7 -32 29 13 -39 10 30 -30 -12 39 -13 -28 30 7 -37 15 27 -32 -6 36 -16 -27 34 7 -36 17 24 -34 -2 35 -18 -25 35 2 -34 21 22 -33 2 33 -23 -18 35 -2 -36 26 17 -36 6 30 -28 -16 35 -7 -33 29 14 -38 10 32 -29 -12 38 -12 -31 31 10 -38 14 29 -31 -9 37 -15 -27 32 5 -36 17 26 -35 -3 38 -18 -24 35 1 -36 23 21 -36 1 34 -23 -22 38 -3 -35 23 19 -36 5 35 -26 -18 36 -7 -31 26 14 -37 10 30 -29 -12 37 -11 -29 31 12 -38 15 28 -33 -9 36 -16 -26 31 5 -36 17 26 -35 -4 34 -21 -23 36 3 -36 21 21 -37 3 36 -24 -18 35 -3 -35 24 18 -38 7 32 -27 -16 37 -9 -31 29 13 -37 13 30 -31 -10 37 -15 -29 31 8 -37 14 27 -34 -5 36 -17 -25 35 4 -36 20 21 -34 -3 37 -21 -22 33 -3 -36 23 18 -34 4 34 -26 -18 37 -7 -33 28 14 -37 10 30 -29 -13 36 -10 -31 32 11 -38 14 28 -33 -7 37 -15 -29 34 6 -37 16 25 -35 -3 36 -21 -23 35 2 -36 25 20 -36 3 33 -24 -18 36 -5 -32 26 17 -37 9 30 -30 -15 37 -9 -30 30 13 -37 13 29 -31 -10 38 -14 -26 32 5 -36 18 25 -35 -3 34 -20 -23 35 1 -35 23 22 -35 1 34 -25 -20 37 -3 -33 26 17 -37 7 34 -28 -14 36 -13 -32 31 11 -37 12 30 -32 -7 37 -15 -26 34 7 -36 18 26 -34 -3 34 -19 -24 35 0 -36 22 21 -35 2 35 -26 -18 36 -4 -34 26 15 -38 8 31 -29 -12 37 -11 -31 30 11 -37 15 28 -32 -8 38 -17 -27 34 6 -37 18 23 -35 -2 35 -20 -22 36 -1 -35 23 20 -37 5 32 -27 -15 38 -5 -34 29 16 -37 10 33 -29 -13 40 -12 -28 31 8 -37 16 27 -33 -7 35 -17 -26 35 4 -36 22 23 -35 0 36 -23 -21 36 -4 -32 27 17 -36 5 33 -26 -15 39 -10 -31 30 10 -38 14 29 -30 -7 37 -14 -27 33 7 -37 17 25 -36 -3 36 -22 -25 36 1 -36 23 20 -39 6 35 -27 -16 38 -5 -32 29 16 -38 10 30 -31 -11 38 -14 -29 33 7 -38 18 26 -33 -5 37 -19 -24 35 2 -38 22 22 -34 3 36 -26 -19 37 -5 -35 28 16 -37 8 33 -31 -12 37 -11 -30 31 8 -37 14 27 -33 -9 38 -16 -27 34 3 -37 19 24 -34 0 37 -24 -20 36 -4 -34 25 21 -37 6 34 -29 -14 39 -10 -32 31 11 -37 12 30 -33 -8 38 -14 -28 34 3 -38 19 23 -35 -3 37 -21 -22 37 -2 -35 25 20 -36 7 33 -27 -18 38 -10 -33 29 13 -38 12 30 -32 -9 37 -16 -29 34 7 -37 19 25 -34 -4 34 -23 -21 36 0 -36 25 21 -36 5 35 -27 -15 36 -9 -32 29 15 -37 11 32 -30 -10 39 -14 -28 33 6 -36 20 27 -35 -4 35 -20 -21 37 -1 -35 25 20 -37 4 33 -27 -16 39 -10 -34 28 13 -36 12 29 -31 -8 39 -15 -27 33 6 -37 21 23 -36 -1 36 -22 -22 35 -1 -34 25 19 -36 5 33 -29 -14 40 -10 -30 31 10 -37 13 30 -32 -9 39 -16 -25 34 2 -35 20 22 -36 -1 37 -24 -20 36 -2 -35 25 18 -38 8 31 -30 -14 40 -10 -33 28 12 -38 13 29 -32 -5 38 -18 -25 34 2 -38 21 21 -38 0 36 -24 -20 38 -4 -33 29 16 -37 8 33 -28 -15 39 -14 -29 32 7 -39 16 30 -35 -5 37 -20 -23 38 1 -36 23 22 -37 4 34 -25 -17 37 -6 -35 29 13 -39 13 31 -32 -11 38 -15 -28 33 7 -37 19 24 -36 -1 36 -22 -22 37 -2 -36 25 18 -37 9 34 -30 -12 38 -11 -31 31 11 -38 14 30 -31 -7 39 -17 -25 35 3 -36 21 23 -38 2 36 -24 -19 37 -5 -34 28 15 -38 10 31 -32 -10 38 -14 -30 34 8 -38 16 28 -35 -4 36 -22 -23 36 -2 -35 24 17 -37 5 33 -29 -16 37 -10 -32 32 13 -38 14 29 -34 -7 39 -18 -27 34 2 -36 20 24 -35 1 36 -26 -18 38 -7 -35 28 15 -38 10 33 -31 -10 39 -13 -29 33 10 -38 17 26 -36 -3 36 -22 -21 36 -2 -35 25 19 -35 5 33 -29 -15 38 -10 -29 34 10 -40 16 28 -34 -5 38 -19 -26 36 3 -37 22 23 -38 2 34 -26 -17 38 -6 -32 27 14 -38 10 31 -32 -10 39 -15 -27 34 5 -35 19 24 -36 1 37 -23 -21 39 -4 -35 27 17 -38 9 33 -31 -13 38 -12 -29 32 7 -38 17 27 -34 -3 36 -23 -23 37 -1 -36 26 17 -37 7 34 -28 -15 39 -11 -32 32 9 -38 15 28 -34 -4 37 -19 -24 36 2 -37 23 21 -36 3 36 -26 -18 37 -9 -34 30 13 -36 14 28 -33 -9 40 -16 -26 34 6 -38 21 22 -37 1 35 -24 -19 38 -5 -33 29 14 -38 11 31 -32 -9 39 -15 -27 35 7 -38 20 23 -37 1 36 -24 -21 38 -3 -33 27 17 -37 10 32 -29 -14 39 -15 -30 32 9 -36 19 26 -37 -4 37 -21 -22 36 -3 -35 28 19 -38 7 34 -29 -15 40 -12 -30 32 10 -37 16 28 -36 -6 38 -22 -24 36 -1 -36 25 20 -36 7 34 -28 -14 39 -11 -32 31 10 -39 15 27 -35 -4 38 -21 -24 36 -1 -35 25 20 -39 6 34 -28 -16 40 -13 -33 30 9 -39 14 28 -34 -4 38 -19 -25 36 1 -37 26 21 -37 2 35 -28 -15 39 -9 -31 31 10 -37 13 28 -35 -7 38 -18 -26 37 -1 -38 23 22 -36 2 35 -26 -16 40 -8 -32 29 11 -37 13 28 -34 -5 38 -20 -26 37 2 -35 24 22 -38 3 33 -27 -16 38 -10 -32 32 13 -41 12 28 -33 -5 39 -19 -25 36 0 -38 27 21 -37 5 36 -28 -15 40 -10 -33 30 11 -40 15 29 -33 -5 38 -19 -26 36 1 -36 24 20 -37 5 33 -30 -15 37 -9 -30 32 12 -38 15 29 -36 -5 39 -20 -23 36 -2 -35 25 19 -38 5 34 -30 -15 38 -10 -32 33 9 -38 16 29 -34 -4 37 -21 -24 36 -1 -35 24 19 -38 8 36 -30 -15 39 -13 -33 33 9 -38 18 27 -36 -3 37 -22 -24 37 -2 -36 25 18 -38 7 32 -30 -14 39 -14 -30 34 5 -40 18 26 -37 -3 36 -24 -21 37 -4 -35 28 16 -39 10 30 -31 -12 40 -15 -30 35 5 -39 20 23 -37 1 35 -24 -20 37 -7 -33 30 14 -38 9 31 -32 -10 38 -17 -28 33 4 -37 22 24 -36 2 33 -26 -19 37 -7 -34 29 15 -39 14 30 -33 -7 39 -19 -26 36 2 -36 24 20 -38 5 34 -27 -16 40 -12 -32 33 11 -39 16 28 -34 -4 37 -20 -23 35 -2 -36 25 19 -38 7 33 -29 -14 39 -15 -30 33 7 -38 18 23 -37 -2 37 -24 -22 38 -4 -36 27 17 -39 10 32 -31 -11 38 -17 -29 36 5 -38 21 22 -36 0 37 -26 -20 40 -8 -34 30 12 -38 12 30 -35 -6 38 -17 -26 36 2 -37 23 22 -38 5 36 -31 -17 39 -11 -32 31 9 -37 16 27 -35 -3 37 -23 -23 37 -2 -37 25 17 -38 10 34 -30 -11 40 -14 -29 34 6 -37 19 24 -37 0 36 -25 -20 38 -7 -31 28 17 -40 12 31 -32 -8 38 -19 -27 34 2 -37 22 20 -37 3 34 -29 -17 39 -10 -30 32 10 -39 17 26 -36 -4 41 -20 -21 37 -4 -35 28 17 -37 11 31 -31 -12 39 -15 -29 34 8 -39 19 25 -36 0 36 -26 -21 37 -7 -35 30 13 -40 14 30 -32 -7 38 -17 -25 37 1 -37 23 22 -39 5 35 -28 -15 41 -12 -29 34 9 -39 19 25 -35 -1 39 -22 -21 38 -5 -34 27 14 -37 13 31 -32 -7 37 -15 -28 36 3 -36 24 22 -37 4 37 -29 -16 39 -10 -34 34 11 -38 15 28 -35 -4 37 -21 -23 38 -4 -35 26 16 -38 10 33 -32 -12 38 -14 -30 34 4 -38 20 24 -39 0 36 -26 -18 40 -9 -34 31 13 -39 17 30 -33 -5 40 -20 -27 37 -1 -37 24 19 -40 8 33 -30 -13 39 -14 -30 34 6 -41 18 25 -37 1 37 -27 -18 39 -7 -34 30 12 -39 14 30 -34 -7 40 -22 -26 37 -1 -38 24 19 -37 9 33 -31 -14 41 -14 -30 35 7 -38 21 23 -37 1 37 -25 -19 39 -10 -34 31 12 -40 16 30 -34 -6 40 -20 -25 37 1 -38 26 18 -39 8 34 -32 -13 39 -14 -28 34 5 -39 21 25 -39 0 36 -25 -19 39 -6 -33 31 12 -38 15 29 -34 -5 38 -20 -22 36 -3 -36 26 18 -39 9 34 -30 -14 40 -15 -28 35 5 -38 21 23 -37 2 36 -26 -17 38 -10 -33 32 12 -41 17 28 -35 -3 38 -22 -22 39 -4 -37 27 17 -39 10 32 -33 -9 39 -17 -27 37 5 -38 24 22 -38 5 35 -29 -15 40 -10 -31 33 9 -38 16 28 -36 -2 37 -24 -22 39 -8 -33 29 15 -39 12 32 -35 -8 39 -20 -25 36 1 -37 26 20 -40 8 35 -29 -15 38 -13 -29 34 6 -38 18 23 -38 2 36 -28 -18 39 -9 -34 30 12 -40 16 30 -35 -6 37 -22 -22 38 -3 -36 29 17 -39 10 32 -33 -11 40 -17 -28 36 1 -39 22 20 -39 5 35 -29 -15 39 -11 -32 32 10 -39 19 28 -38 1 37 -25 -21 39 -6 -34 30 13 -38 14 29 -35 -5 38 -19 -25 39 -2 -36 26 18 -40 8 33 -33 -9 41 -15 -28 35 2 -37 22 22 -39 4 37 -29 -16 40 -12 -33 32 8 -40 20 27 -38 -1 37 -25 -21 39 -7 -32 30 13 -39 14 29 -34 -5 39 -21 -25 37 -2 -37 28 18 -39 9 32 -32 -9 38 -16 -28 37 4 -39 24 20 -38 5 34 -29 -14 42 -12 -30 34 5 -40 17 24 -36 1 37 -26 -18 41 -8 -32 32 11 -39 14 29 -36 -5 39 -22 -23 39 -3 -34 30 15 -39 9 33 -31 -10 40 -18 -26 34 0 -38 25 20 -38 7 34 -31 -14 39 -12 -30 35 6 -38 22 24 -36 2 37 -26 -17 39 -11 -32 31 11 -40 16 27 -36 -3 39 -25 -21 37 -4 -34 29 14 -40 13 30 -37 -6 39 -19 -25 36 -3 -37 28 20 -39 10 31 -34 -11 40 -16 -27 35 3 -38 23 19 -41 8 34 -30 -13 40 -12 -30 36 5 -40 21 22 -39 1 37 -28 -19 39 -11 -33 32 9 -38 18 27 -37 -3 39 -23 -22 39 -6 -34 31 13 -38 15 30 -35 -5 38 -20 -25 39 -3 -36 27 15 -40 11 31 -33 -10 37 -19 -27 36 2 -39 25 19 -38 8 34 -31 -12 39 -16 -28 38 3 -38 22 24 -37 4 37 -29 -16 41 -14 -32 35 8 -38 19 24 -39 2 37 -24 -18 40 -10 -33 33 10 -38 18 26 -36 -2 38 -24 -20 39 -5 -34 29 12 -38 16 30 -34 -4 40 -20 -24 39 -3 -36 27 15 -40 10 32 -33 -8 38 -19 -27 37 1 -35 25 19 -39 11 34 -31 -13 39 -14 -27 37 3 -39 24 21 -36 5 34 -29 -14 39 -15 -31 36 5 -39 22 25 -37 3 35 -29 -16 39 -11 -34 32 9 -38 19 25 -36 -1 37 -26 -18 40 -8 -34 33 11 -41 17 30 -37 -3 37 -24 -20 40 -6 -34 29 13 -40 15 30 -35 -4 38 -20 -24 38 -4 -35 29 15 -39 13 30 -36 -7 38 -19 -23 39 -1 -36 27 17 -39 9 33 -34 -11 39 -18 -27 38 0 -37 25 20 -38 8 35 -30 -12 38 -16 -29 36 3 -38 24 20 -37 5 34 -31 -13 43 -16 -31 36 5 -39 21 23 -38 2 35 -30 -16 42 -11 -31 35 8 -39 19 25 -38 1 37 -28 -19 39 -11 -32 33 10 -39 18 27 -37 0 37 -26 -20 40 -7 -32 33 12 -40 15 26 -37 -2 39 -24 -21 38 -6 -32 30 15 -39 14 30 -35 -4 37 -23 -21 37 -4 -34 30 14 -40 14 31 -35 -6 38 -22 -25 39 -1 -36 29 16 -39 12 32 -35 -8 38 -20 -25 37 -2 -38 27 15 -40 13 30 -32 -9 39 -20 -24 37 -1 -37 26 19 -39 10 32 -32 -10 39 -18 -27 36 1 -39 27 19 -40 9 33 -32 -12 40 -17 -28 36 0 -37 24 20 -40 8 34 -32 -12 40 -15 -29 37 3 -38 23 22 -38 4 33 -29 -13 39 -17 -29 36 3 -37 23 23 -39 6 35 -31 -12 41 -13 -30 35 5 -39 23 24 -39 4 34 -28 -14 40 -14 -30 35 5 -38 23 25 -39 7 35 -29 -16 39 -13 -31 34 5 -39 20 23 -40 2 35 -29 -15 39 -13 -30 33 6 -41 18 26 -37 5 36 -30 -16 39 -12 -31 35 6 -39 21 26 -38 4 37 -27 -17 40 -11 -33 34 8 -39 19 25 -37 3 37 -28 -16 41 -10 -32 31 8 -39 19 25 -39 1 38 -28 -20 41 -11 -32 32 6 -40 19 26 -38 2 36 -27 -18 40 -10 -34 33 8 -39 21 25 -38 1 35 -26 -17 39 -10 -29 33 10 -38 19 26 -39 1 36 -27 -18 41 -9 -30 33 8 -40 19 25 -39 1 38 -26 -17 38 -9 -30 34 8 -39 20 24 -37 2 37 -27 -17 38 -10 -32 33 8 -41 20 26 -38 -1 37 -27 -18 42 -11 -32 34 9 -39 20 25 -39 4 35 -28 -17 40 -12 -30 34 7 -37 20 24 -38 4 36 -27 -17 40 -12 -31 35 5 -39 21 26 -39 2 38 -27 -16 38 -14 -30 35 7 -38 22 23 -37 5 36 -30 -14 40 -14 -30 36 7 -38 23 23 -40 4 36 -31 -14 39 -14 -32 36 5 -39 24 21 -39 5 35 -30 -13 39 -16 -31 36 1 -38 26 21 -39 7 35 -30 -13 39 -16 -28 35 3 -36 23 20 -40 6 33 -30 -11 40 -16 -29 38 1 -37 25 21 -39 9 34 -33 -10 38 -18 -25 38 -1 -36 26 19 -40 10 32 -32 -9 39 -20 -27 38 0 -35 28 17 -38 13 31 -35 -8 39 -19 -24 38 -1 -36 28 14 -40 12 32 -35 -7 39 -22 -25 38 -4 -36 29 14 -39 12 30 -36 -5 39 -22 -25 39 -7 -37 31 13 -41 15 28 -35 -1 39 -25 -20 40 -7 -34 31 11 -40 16 30 -36 -2 37 -25 -18 41 -10 -34 32 10 -40 18 28 -39 1 37 -28 -16 38 -10 -32 33 7 -39 23 25 -38 1 37 -28 -13 38 -14 -33 33 7 -39 21 23 -39 4 37 -29 -14 41 -14 -30 35 3 -39 22 23 -38 4 34 -32 -12 40 -15 -27 37 3 -38 27 20 -40 10 33 -32 -9 38 -18 -27 37 -1 -36 28 17 -42 12 33 -36 -8 39 -20 -25 39 -3 -37 27 13 -40 14 29 -34 -6 40 -21 -22 38 -4 -35 31 13 -39 17 27 -35 -2 39 -25 -20 40 -7 -34 34 10 -41 17 25 -36 1 35 -27 -18 40 -11 -33 34 8 -40 21 24 -38 3 36 -26 -17 39 -12 -30 35 6 -39 22 24 -39 6 35 -31 -14 39 -17 -28 36 2 -39 24 20 -39 8 33 -33 -9 40 -17 -26 36 -1 -37 28 17 -40 13 33 -33 -9 39 -19 -23 40 -2 -35 27 15 -40 13 31 -36 -3 39 -24 -22 41 -7 -34 31 11 -40 17 26 -38 -2 38 -26 -20 39 -10 -33 32 9 -39 20 24 -38 2 36 -28 -14 42 -14 -30 34 4 -40 23 22 -40 6 35 -31 -13 41 -17 -28 36 2 -37 25 18 -40 10 34 -32 -10 38 -20 -25 38 -3 -37 28 16 -41 13 30 -35 -5 39 -22 -22 38 -2 -33 29 13 -40 15 29 -39 -2 38 -27 -18 39 -9 -31 33 10 -38 19 25 -37 3 38 -26 -17 40 -13 -32 34 4 -39 23 24 -36 6 34 -31 -12 40 -15 -27 36 -1 -38 28 20 -40 9 33 -34 -9 39 -18 -23 39 -2 -37 28 16 -39 13 31 -38 -5 40 -22 -19 39 -7 -34 32 10 -40 17 28 -37 0 37 -27 -17 39 -11 -30 34 8 -40 22 22 -38 5 35 -32 -14 40 -14 -31 36 3 -40 26 18 -39 10 32 -34 -10 39 -19 -25 37 -1 -38 28 14 -39 12 30 -33 -4 38 -22 -19 39 -7 -35 33 11 -41 20 26 -38 -2 37 -27 -18 38 -10 -32 35 7 -39 19 22 -38 6 34 -30 -14 40 -15 -28 37 0 -40 27 21 -41 9 33 -34 -9 38 -21 -23 38 -3 -36 28 16 -40 14 29 -36 -3 39 -25 -23 40 -7 -34 31 10 -40 19 27 -37 0 37 -28 -17 40 -10 -32 35 6 -39 23 23 -40 7 36 -32 -10 38 -17 -27 37 0 -39 27 16 -39 12 32 -33 -7 39 -22 -24 39 -5 -36 30 12 -40 16 26 -37 -3 38 -24 -20 40 -11 -33 34 8 -39 22 25 -36 2 34 -31 -15 41 -15 -29 36 1 -37 26 19 -41 9 31 -34 -8 39 -20 -26 40 -3 -36 30 15 -41 14 28 -35 -4 38 -25 -21 40 -8 -34 32 10 -41 20 27 -39 2 37 -29 -16 40 -15 -28 37 2 -38 25 20 -41 9 33 -34 -9 40 -19 -24 39 -3 -35 28 15 -39 14 29 -36 -2 39 -25 -19 39 -9 -33 33 8 -40 20 26 -40 4 38 -30 -15 39 -16 -28 36 5 -37 26 20 -39 9 33 -32 -9 39 -19 -24 39 -4 -36 31 15 -39 14 30 -36 -3 38 -25 -19 40 -11 -32 36 7 -41 20 24 -39 4 38 -29 -14 40 -15 -28 36 1 -39 28 20 -39 11 32 -34 -8 38 -22 -24 38 -6 -36 31 13 -39 18 27 -36 -1 37 -26 -17 38 -12 -31 35 8 -38 21 22 -40 6 36 -33 -14 40 -18 -27 36 -1 -38 28 18 -41 12 31 -35 -6 39 -24 -22 39 -7 -34 31 11 -39 19 25 -37 1 37 -28 -14 39 -13 -30 36 5 -37 25 21 -39 9 34 -33 -7 40 -22 -25 38 -4 -36 29 14 -40 14 30 -38 -4 38 -28 -18 40 -9 -34 34 7 -38 22 22 -39 3 37 -30 -14 40 -20 -27 38 -1 -37 27 16 -40 12 32 -35 -6 39 -23 -22 40 -6 -34 33 10 -40 18 25 -35 0 37 -29 -16 39 -13 -30 36 3 -39 25 20 -39 10 32 -33 -10 40 -22 -24 38 -3 -36 32 11 -41 17 30 -37 -1 37 -29 -19 43 -13 -31 36 6 -39 23 23 -37 7 33 -34 -10 41 -19 -26 38 -2 -36 30 15 -40 14 29 -37 -2 38 -27 -17 39 -9 -33 34 8 -40 22 25 -39 6 35 -32 -12 40 -18 -27 38 -1 -37 29 16 -40 12 30 -38 -5 38 -24 -20 39 -11 -33 34 8 -39 19 23 -38 5 36 -30 -13 40 -16 -29 37 1 -36 26 17 -40 13 32 -36 -5 39 -23 -21 40 -8 -33 30 7 -41 19 25 -38 3 35 -30 -15 40 -15 -28 37 2 -38 25 17 -41 12 32 -34 -5 38 -23 -21 39 -8 -35 32 11 -42 19 26 -38 4 36 -29 -13 41 -16 -28 37 1 -38 27 17 -39 10 31 -35 -6 40 -23 -22 39 -9 -34 32 11 -39 19 24 -38 4 36 -28 -14 40 -15 -28 38 1 -39 27 18 -39 12 33 -36 -6 38 -22 -23 39 -9 -33 32 8 -39 20 24 -38 4 36 -30 -15 42 -15 -28 35 1 -38 28 17 -41 12 28 -36 -3 41 -23 -21 40 -8 -33 31 8 -40 21 22 -38 5 37 -29 -13 39 -18 -27 38 -2 -37 28 16 -39 12 30 -36 -3 39 -28 -20 38 -9 -31 34 6 -39 21 21 -38 6 33 -32 -9 40 -19 -28 38 -1 -36 29 14 -39 15 27 -37 0 40 -27 -17 39 -12 -32 34 5 -37 24 21 -39 7 35 -31 -8 39 -21 -26 39 -4 -35 30 11 -40 19 26 -38 3 35 -31 -16 40 -14 -28 36 3 -38 26 18 -39 12 30 -35 -7 38 -24 -19 40 -7 -32 32 10 -38 19 24 -38 3 36 -31 -15 42 -16 -27 37 -1 -36 27 15 -40 14 29 -37 -3 37 -26 -19 40 -11 -33 35 7 -41 23 23 -39 7 33 -30 -11 41 -20 -24 39 -3 -34 30 14 -40 16 28 -37 0 36 -27 -17 39 -14 -28 36 2 -39 24 21 -41 11 33 -34 -6 39 -23 -22 38 -6 -33 34 9 -40 21 24 -39 5 36 -29 -12 39 -17 -27 37 -1 -35 28 16 -38 17 28 -38 -2 38 -27 -17 40 -12 -30 34 3 -39 25 23 -39 9 35 -34 -9 41 -22 -24 41 -7 -33 31 11 -39 20 25 -38 3 37 -31 -13 40 -18 -29 37 1 -37 27 17 -40 15 30 -37 -2 37 -25 -20 41 -10 -32 34 6 -40 24 20 -41 9 33 -32 -8 39 -22 -25 38 -5 -34 31 10 -39 19 27 -38 3 35 -28 -13 39 -17 -29 36 0 -38 27 16 -39 12 31 -34 -3 39 -27 -19 39 -11 -31 33 6 -41 25 19 -38 8 34 -34 -8 39 -21 -25 37 -4 -33 31 11 -39 16 25 -40 4 34 -31 -13 41 -16 -25 36 0 -37 28 15 -40 14 30 -36 -2 38 -28 -18 38 -12 -31 35 4 -37 25 20 -40 12 32 -33 -7 40 -22 -23 40 -8 -33 33 10 -39 20 25 -39 5 34 -31 -10 41 -18 -24 37 -2 -35 29 14 -40 16 27 -37 0 37 -26 -17 40 -16 -27 37 2 -38 27 17 -40 11 30 -34 -5 39 -26 -20 41 -11 -31 36 7 -37 23 22 -39 6 34 -34 -9 40 -21 -22 38 -7 -34 31 11 -39 20 25 -38 3 36 -29 -13 40 -18 -27 37 -2 -35 27 13 -39 16 26 -37 0 36 -25 -16 41 -13 -29 37 2 -39 26 19 -38 11 32 -35 -4 39 -26 -19 39 -10 -30 34 4 -41 25 21 -41 9 33 -33 -8 38 -22 -23 40 -6 -35 34 11 -40 21 24 -39 5 35 -31 -12 40 -18 -26 38 0 -36 30 13 -39 17 26 -36 1 38 -30 -15 39 -15 -29 36 0 -37 29 16 -38 15 31 -38 -4 37 -27 -19 39 -14 -33 37 3 -38 25 20 -42 11 33 -33 -5 39 -22 -20 40 -8 -34 34 6 -38 23 21 -40 9 33 -34 -8 39 -21 -23 40 -5 -34 33 9 -42 21 24 -39 6 37 -32 -10 40 -19 -26 38 -3 -36 30 12 -39 19 26 -37 2 37 -29 -14 40 -16 -28 38 -2 -37 27 14 -40 15 29 -35 -1 37 -26 -17 39 -14 -28 35 2 -39 25 17 -42 12 30 -36 -4 40 -25 -18 40 -10 -31 33 3 -40 25 21 -41 10 32 -35 -4 38 -23 -20 38 -11 -32 32 7 -40 23 21 -39 8 33 -33 -7 38 -23 -23 38 -8 -34 32 10 -38 21 23 -38 5 35 -32 -12 39 -18 -24 38 -6 -36 32 11 -40 19 25 -38 4 34 -31 -11 41 -17 -26 37 -1 -35 29 14 -39 17 26 -37 2 35 -27 -14 39 -18 -27 36 -2 -36 28 15 -41 15 27 -37 2 38 -31 -13 40 -15 -29 38 0 -37 26 15 -42 14 28 -36 0 39 -27 -16 41 -14 -30 37 1 -36 29 17 -39 14 30 -35 -3 37 -25 -18 38 -13 -31 37 0 -36 26 19 -39 11 32 -36 -2 37 -28 -19 38 -11 -30 34 5 -38 24 20 -38 11 30 -33 -4 37 -25 -20 41 -12 -31 36 7 -39 25 20 -39 11 32 -33 -5 39 -24 -21 39 -8 -32 34 5 -40 24 20 -39 9 34 -33 -8 39 -23 -22 40 -9 -31 34 7 -40 24 23 -40 7 32 -34 -7 38 -23 -20 39 -8 -33 33 8 -39 20 23 -39 7 34 -32 -8 39 -23 -24 40 -7 -33 32 9 -37 21 21 -39 9 36 -33 -7 39 -22 -23 39 -10 -33 33 7 -39 21 22 -40 8 32 -33 -8 40 -22 -23 39 -5 -34 33 9 -40 23 24 -39 6 34 -32 -7 37 -22 -24 39 -7 -34 33 8 -40 21 23 -41 8 32 -32 -8 40 -20 -23 38 -6 -34 33 7 -38 20 22 -39 9 34 -33 -7 39 -22 -22 38 -7 -34 31 10 -40 21 23 -39 9 33 -32 -7 40 -23 -24 39 -8 -33 32 7 -39 20 22 -40 8 36 -35 -6 38 -21 -23 40 -9 -34 34 8 -38 22 21 -39 8 33 -33 -7 38 -22 -22 40 -10 -33 33 8 -38 24 22 -39 11 33 -33 -6 38 -21 -20 39 -10 -32 34 6 -38 23 21 -38 10 32 -35 -6 39 -25 -20 40 -10 -32 33 5 -38 24 20 -38 11 32 -35 -2 37 -24 -20 39 -11 -31 33 5 -37 24 18 -39 13 32 -36 -4 37 -26 -18 37 -12 -31 35 3 -38 26 16 -40 12 30 -38 -3 37 -28 -16 40 -14 -29 35 2 -36 27 14 -40 13 29 -36 1 36 -29 -17 38 -13 -28 36 -1 -36 27 14 -38 16 26 -38 1 36 -29 -13 40 -17 -28 37 -2 -35 29 12 -38 17 28 -38 2 35 -31 -11 39 -19 -27 38 -4 -35 30 10 -39 19 25 -39 4 34 -31 -12 40 -20 -24 38 -7 -33 32 8 -40 21 22 -39 8 33 -33 -7 41 -22 -23 38 -7 -32 33 9 -37 23 21 -39 10 31 -34 -7 38 -24 -21 38 -11 -32 33 6 -37 25 21 -39 11 29 -36 -4 38 -26 -19 40 -13 -31 35 2 -37 27 16 -39 14 29 -36 -2 37 -26 -14 41 -16 -28 36 -1 -35 27 13 -40 15 26 -38 1 36 -31 -14 39 -18 -27 36 -4 -37 32 13 -38 18 25 -38 4 34 -31 -11 38 -18 -24 39 -5 -32 32 9 -40 20 21 -40 7 32 -34 -9 39 -20 -22 39 -9 -32 35 6 -39 24 21 -40 9 32 -34 -5 39 -24 -19 40 -11 -30 36 5 -38 25 18 -39 13 29 -37 -1 37 -27 -15 40 -13 -27 35 1 -36 27 15 -40 17 28 -38 3 36 -27 -11 39 -19 -27 37 -3 -35 31 12 -37 18 24 -39 4 32 -31 -9 39 -22 -22 37 -7 -33 31 8 -40 23 24 -39 7 31 -32 -5 39 -23 -19 38 -9 -29 36 5 -37 24 19 -40 13 29 -36 -4 36 -26 -16 39 -14 -30 38 1 -35 27 14 -39 15 27 -39 2 34 -29 -11 39 -18 -25 38 -5 -34 31 10 -38 19 25 -37 5 33 -32 -8 39 -21 -22 40 -7 -31 34 6 -38 21 20 -41 10 32 -34 -4 37 -26 -18 39 -13 -31 36 1 -37 24 17 -39 15 27 -38 -1 38 -29 -14 41 -17 -26 37 -2 -34 30 13 -38 18 26 -35 6 34 -31 -10 36 -22 -23 39 -7 -35 33 7 -38 21 21 -38 10 31 -33 -5 38 -23 -17 38 -10 -28 35 3 -38 27 16 -39 14 28 -37 0 37 -28 -15 39 -17 -29 38 0 -35 30 11 -40 17 25 -36 5 35 -29 -10 39 -21 -23 38 -9 -32 34 8 -40 23 19 -40 11 31 -34 -5 38 -25 -19 39 -13 -29 36 3 -37 29 16 -39 15 28 -36 0 35 -30 -13 39 -16 -25 37 -2 -37 30 10 -39 19 24 -38 6 33 -33 -8 39 -24 -20 39 -7 -33 32 4 -40 24 19 -39 12 31 -35 -4 37 -26 -16 38 -12 -27 38 -1 -38 29 13 -38 17 26 -37 4 36 -31 -11 41 -19 -24 38 -8 -35 30 7 -38 24 20 -39 8 31 -33 -4 38 -25 -17 40 -12 -31 37 3 -37 26 15 -41 16 28 -36 2 36 -28 -14 39 -18 -26 38 -5 -34 30 11 -40 21 24 -39 8 32 -31 -7 38 -21 -21 37 -11 -30 34 4 -40 25 20 -41 11 27 -36 -2 36 -27 -16 38 -16 -28 37 -4 -34 31 13 -39 18 24 -39 5 33 -31 -8 41 -24 -21 38 -9 -32 34 3 -37 23 18 -37 11 29 -34 -1 36 -26 -16 38 -16 -29 37 -2 -35 27 13 -40 19 25 -39 4 34 -32 -8 40 -20 -21 38 -7 -30 32 5 -38 24 19 -41 13 29 -35 -2 37 -27 -17 41 -16 -29 36 -1 -35 29 13 -38 18 24 -37 5 33 -32 -11 40 -20 -22 36 -8 -31 32 6 -38 24 19 -39 14 29 -36 -1 36 -26 -15 40 -16 -27 38 -2 -36 29 9 -37 18 23 -39 5 33 -31 -8 38 -23 -21 39 -10 -32 34 3 -36 25 17 -37 13 29 -35 -3 35 -28 -14 39 -16 -27 38 -4 -35 29 12 -39 22 22 -37 9 33 -33 -8 38 -24 -19 38 -11 -31 35 2 -37 26 16 -40 13 28 -36 3 35 -29 -10 39 -17 -24 37 -6 -34 31 9 -38 20 19 -39 10 31 -33 -5 39 -26 -18 37 -12 -28 38 0 -37 30 13 -39 18 24 -36 4 35 -29 -10 39 -19 -23 36 -8 -32 35 5 -40 25 20 -39 12 29 -35 -2 35 -28 -16 38 -15 -27 38 -3 -35 30 9 -39 20 25 -39 6 31 -33 -6 38 -23 -21 38 -9 -30 35 2 -39 27 17 -38 15 28 -37 2 33 -29 -11 40 -18 -24 38 -7 -33 33 8 -35 23 19 -39 9 31 -35 -4 36 -28 -18 39 -14 -29 36 0 -36 31 12 -38 17 24 -37 6 34 -32 -6 38 -23 -19 38 -14 -29 33 5 -37 25 16 -38 14 26 -35 1 36 -29 -13 39 -20 -23 38 -5 -32 33 8 -38 21 21 -40 9 30 -35 -3 37 -26 -16 41 -13 -27 39 -1 -35 29 11 -40 19 23 -36 6 33 -33 -5 37 -22 -18 38 -12 -30 34 3 -36 27 15 -39 17 25 -38 2 34 -31 -9 41 -21 -24 38 -7 -33 33 6 -38 24 18 -38 12 27 -37 0 37 -28 -14 39 -17 -25 38 -4 -33 33 8 -39 21 21 -38 7 31 -33 -5 37 -25 -18 39 -14 -26 36 0 -34 29 14 -38 19 24 -39 6 33 -33 -8 39 -23 -19 39 -9 -30 35 2 -39 27 16 -39 17 27 -35 1 35 -30 -11 39 -20 -23 38 -8 -32 32 6 -37 24 18 -39 12 30 -35 0 36 -29 -14 39 -17 -28 37 -5 -34 30 11 -38 24 19 -38 9 31 -33 -2 36 -27 -14 38 -17 -26 35 -2 -34 31 11 -38 19 23 -35 6 32 -33 -7 38 -23 -19 38 -11 -28 36 1 -36 28 13 -39 19 27 -36 5 35 -32 -7 37 -21 -21 39 -11 -30 34 2 -38 27 16 -38 15 26 -35 5 34 -30 -10 37 -21 -22 38 -8 -32 32 6 -38 23 18 -37 14 29 -36 0 35 -30 -11 37 -19 -24 37 -6 -34 34 9 -37 25 18 -37 12 29 -36 -2 34 -28 -12 39 -16 -24 38 -3 -34 32 9 -37 22 22 -39 10 30 -34 -1 37 -28 -15 37 -17 -27 34 -4 -36 30 10 -39 21 20 -37 9 32 -33 -6 37 -26 -18 40 -14 -28 38 -3 -34 27 9 -37 21 24 -39 7 31 -32 -6 37 -25 -19 37 -13 -27 34 0 -36 30 12 -38 19 23 -38 9 33 -33 -6 36 -24 -17 39 -13 -27 33 0 -36 30 14 -40 18 27 -35 7 32 -33 -7 37 -23 -19 38 -11 -29 32 3 -34 28 14 -39 17 23 -35 5 34 -33 -8 38 -24 -20 37 -11 -29 34 1 -34 28 14 -37 19 25 -37 2 31 -33 -9 39 -25 -20 38 -10 -30 36 1 -38 27 15 -39 19 25 -35 4 33 -32 -7 38 -21 -20 36 -10 -30 36 0 -36 28 13 -40 16 24 -37 4 33 -31 -6 37 -22 -19 39 -10 -31 36 2 -35 29 14 -38 16 24 -37 6 32 -34 -9 38 -22 -22 39 -11 -28 33 1 -36 27 14 -38 19 23 -37 5 32 -31 -8 37 -22 -19 38 -11 -28 35 1 -34 27 15 -39 18 25 -39 5 32 -32 -4 37 -23 -18 37 -13 -29 35 1 -35 29 12 -38 17 23 -36 4 32 -33 -5 38 -26 -17 39 -11 -28 35 -2 -34 28 11 -38 20 21 -38 7 31 -33 -5 38 -27 -17 37 -14 -26 35 -1 -35 27 10 -37 20 22 -38 10 31 -33 -4 37 -26 -15 39 -16 -26 36 -4 -34 29 9 -38 21 20 -38 11 30 -34 -2 36 -26 -14 40 -17 -24 36 -6 -33 30 6 -37 22 20 -38 12 31 -34 0 36 -28 -13 37 -18 -23 37 -6 -32 32 6 -37 23 18 -40 13 28 -37 3 36 -30 -12 37 -18 -23 36 -9 -31 33 5 -37 23 16 -38 16 26 -35 4 32 -30 -9 38 -21 -20 39 -10 -31 34 3 -35 27 15 -37 16 25 -39 5 32 -31 -7 37 -24 -18 38 -11 -28 36 -1 -34 30 12 -39 20 22 -37 8 32 -33 -5 35 -25 -16 38 -15 -27 37 -3 -33 29 10 -37 20 20 -39 9 30 -33 -1 34 -29 -13 37 -16 -24 37 -5 -32 32 7 -37 21 18 -37 12 27 -35 0 35 -30 -12 37 -22 -21 36 -6 -31 33 4 -35 26 17 -38 16 25 -37 3 34 -33 -9 38 -22 -21 38 -8 -30 34 2 -35 28 14 -35 17 23 -37 7 32 -33 -5 35 -24 -16 39 -14 -25 35 -1 -33 30 10 -37 20 19 -37 10 32 -35 -2 34 -26 -14 39 -19 -24 37 -6 -33 31 5 -37 24 18 -37 12 25 -37 0 36 -30 -12 38 -20 -21 36 -8 -30 34 4 -35 25 14 -40 17 25 -35 5 33 -31 -6 36 -23 -19 38 -11 -27 36 0 -35 29 11 -38 21 21 -38 10 30 -32 -3 37 -28 -15 37 -17 -26 37 -6 -34 33 7 -38 23 18 -39 12 28 -35 0 34 -31 -11 38 -22 -22 36 -8 -31 35 4 -36 25 13 -39 17 24 -39 6 34 -32 -5 36 -25 -16 37 -14 -26 36 -1 -35 31 9 -37 20 20 -38 11 30 -32 -4 34 -25 -12 38 -19 -23 38 -6 -32 31 6 -37 24 17 -37 14 26 -37 4 36 -31 -7 39 -23 -19 38 -13 -28 35 1 -36 29 11 -37 20 23 -36 9 29 -32 -4 35 -26 -14 38 -17 -26 35 -5 -31 32 6 -36 23 16 -38 14 27 -36 1 34 -30 -9 37 -20 -21 37 -10 -29 35 2 -34 27 11 -38 19 23 -38 7 31 -34 -7 36 -26 -16 40 -15 -26 37 -4 -34 31 8 -38 24 18 -37 13 28 -35 0 36 -31 -12 38 -21 -23 38 -10 -32 34 2 -35 27 14 -38 17 23 -35 7 32 -33 -6 37 -26 -15 38 -15 -24 35 -4 -32 32 6 -37 23 16 -37 11 26 -34 2 34 -29 -9 37 -19 -21 36 -8 -29 34 1 -36 25 12 -38 20 24 -36 8 30 -32 -5 36 -24 -15 39 -17 -25 37 -4 -33 32 8 -39 24 17 -38 13 27 -36 3 34 -30 -10 36 -21 -21 38 -11 -28 36 -1 -35 29 13 -37 19 22 -38 9 30 -33 -2 36 -27 -13 36 -17 -23 36 -9 -30 31 6 -36 26 13 -37 14 24 -37 4 33 -31 -7 36 -22 -17 39 -13 -25 36 -2 -33 30 10 -37 23 19 -37 11 27 -33 1 34 -26 -10 37 -21 -22 37 -8 -29 35 4 -35 29 14 -38 20 23 -37 6 32 -34 -2 35 -24 -14 39 -15 -23 37 -5 -31 33 7 -36 25 17 -37 15 25 -34 3 32 -31 -8 35 -23 -19 39 -13 -28 36 -1 -35 27 10 -35 22 19 -37 11 29 -36 2 33 -27 -10 39 -19 -23 36 -10 -30 35 1 -34 27 14 -35 19 23 -37 6 30 -31 -3 36 -26 -13 37 -16 -23 36 -9 -31 33 7 -38 25 15 -39 14 24 -37 6 33 -32 -7 37 -23 -17 38 -13 -24 36 -3 -33 30 7 -37 22 19 -37 14 27 -35 3 33 -31 -9 38 -21 -18 37 -11 -27 33 -1 -33 28 10 -37 20 18 -37 12 28 -35 0 33 -28 -13 36 -21 -21 36 -7 -30 33 4 -36 26 14 -38 18 23 -37 8 29 -33 -3 35 -26 -15 37 -17 -24 37 -6 -32 33 4 -35 25 15 -39 17 23 -36 7 31 -31 -6 35 -23 -17 38 -16 -25 34 -5 -32 31 5 -35 23 15 -38 15 26 -34 5 32 -32 -8 37 -24 -17 36 -15 -26 36 -2 -33 30 8 -35 24 18 -37 13 26 -35 3 35 -31 -9 35 -22 -18 37 -12 -26 34 1 -33 28 10 -35 21 20 -37 13 28 -34 1 34 -29 -9 37 -22 -19 40 -12 -28 35 1 -34 28 11 -36 20 21 -37 9 29 -32
0.000000 0.024998 0.049993 0.074983 0.099970 0.124953 0.149933 0.174908 0.199880 0.224848 0.249813 0.274773 0.299730 0.324684 0.349633 0.374579 0.399521 0.424460 0.449394 0.474325 0.499252 0.524176 0.549095 0.574012 0.598924 0.623832 0.648737 0.673639 0.698536 0.723430 0.748320 0.773206 0.798089 0.822968 0.847843 0.872715 0.897583 0.922447 0.947308 0.972165 0.997018 1.021867 1.046713 1.071555 1.096394 1.121229 1.146060 1.170887 1.195711 1.220531 1.245347 1.270160 1.294969 1.319775 1.344576 1.369374 1.394169 1.418960 1.443747 1.468530 1.493310 1.518086 1.542859 1.567628 1.592393 1.617154 1.641912 1.666667 1.691417 1.716164 1.740908 1.765647 1.790384 1.815116 1.839845 1.864570 1.889292 1.914010 1.938724 1.963435 1.988142 2.012845 2.037545 2.062241 2.086934 2.111623 2.136309 2.160990 2.185669 2.210343 2.235014 2.259682 2.284345 2.309005 2.333662 2.358315 2.382964 2.407610 2.432252 2.456891 2.481526 2.506158 2.530785 2.555410 2.580030 2.604647 2.629261 2.653871 2.678477 2.703080 2.727679 2.752275 2.776867 2.801456 2.826040 2.850622 2.875200 2.899774 2.924345 2.948912 2.973475 2.998035 3.022592 3.047145 3.071694 3.096240 3.120782 3.145321 3.169856 3.194388 3.218916 3.243440 3.267961 3.292479 3.316993 3.341503 3.366010 3.390513 3.415013 3.439509 3.464002 3.488491 3.512977 3.537459 3.561938 3.586413 3.610885 3.635353 3.659817 3.684278 3.708736 3.733190 3.757640 3.782087 3.806531 3.830971 3.855407 3.879841 3.904270 3.928696 3.953119 3.977538 4.001953 4.026365 4.050774 4.075179 4.099580 4.123978 4.148373 4.172764 4.197152 4.221536 4.245917 4.270294 4.294667 4.319038 4.343405 4.367768 4.392128 4.416484 4.440837 4.465186 4.489532 4.513875 4.538214 4.562549 4.586882 4.611210 4.635535 4.659857 4.684175 4.708490 4.732802 4.757110 4.781414 4.805715 4.830013 4.854307 4.878598 4.902885 4.927169 4.951449 4.975726 5.000000 5.024270 5.048537 5.072800 5.097060 5.121316 5.145569 5.169819 5.194065 5.218308 5.242547 5.266783 5.291015 5.315245 5.339470 5.363692 5.387911 5.412127 5.436339 5.460547 5.484752 5.508954 5.533153 5.557348 5.581539 5.605727 5.629912 5.654094 5.678272 5.702446 5.726618 5.750785 5.774950 5.799111 5.823269 5.847423 5.871574 5.895721 5.919866 5.944006 5.968144 5.992278 6.016408 6.040536 6.064660 6.088780 6.112897 6.137011 6.161122 6.185229 6.209333 6.233433 6.257530 6.281624 6.305714 6.329801 6.353884 6.377965 6.402042 6.426115 6.450185 6.474252 6.498316 6.522376 6.546433 6.570486 6.594536 6.618583 6.642627 6.666667 6.690703 6.714737 6.738767 6.762794 6.786817 6.810837 6.834854 6.858868 6.882878 6.906885 6.930888 6.954889 6.978885 7.002879 7.026869 7.050856 7.074840 7.098820 7.122797 7.146771 7.170741 7.194709 7.218672 7.242633 7.266590 7.290544 7.314495 7.338442 7.362386 7.386327 7.410264 7.434198 7.458129 7.482056 7.505981 7.529902 7.553819 7.577734 7.601645 7.625553 7.649457 7.673359 7.697257 7.721151 7.745043 7.768931 7.792816 7.816698 7.840576 7.864451 7.888323 7.912192 7.936057 7.959919 7.983778 8.007633 8.031486 8.055335 8.079181 8.103023 8.126862 8.150698 8.174531 8.198361 8.222187 8.246010 8.269830 8.293646 8.317460 8.341270 8.365076 8.388880 8.412680 8.436478 8.460271 8.484062 8.507849 8.531634 8.555415 8.579192 8.602967 8.626738 8.650506 8.674271 8.698033 8.721791 8.745546 8.769298 8.793047 8.816793 8.840535 8.864274 8.888010 8.911743 8.935472 8.959198 8.982921 9.006641 9.030358 9.054071 9.077782 9.101489 9.125193 9.148893 9.172591 9.196285 9.219976 9.243664 9.267349 9.291030 9.314709 9.338384 9.362056 9.385725 9.409390 9.433053 9.456712 9.480368 9.504021 9.527670 9.551317 9.574960 9.598601 9.622238 9.645871 9.669502 9.693130 9.716754 9.740375 9.763993 9.787608 9.811220 9.834828 9.858434 9.882036 9.905635 9.929231 9.952824 9.976414
