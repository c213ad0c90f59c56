1 20 29 28 22 18 16 17 15 3 -14 -32 -37 -32 -22 -9 -5 -2 0 11 27 37 38 26 10 -3 -9 -11 -14 -19 -29 -34 -29 -13 5 19 25 20 18 20 26 25 16 -1 -21 -34 -31 -25 -16 -14 -13 -9 1 15 31 38 34 20 7 -1 -2 -4 -14 -27 -37 -35 -26 -7 8 16 16 16 22 28 33 26 10 -9 -27 -29 -25 -21 -18 -21 -22 -11 6 24 35 36 25 14 8 5 5 -7 -20 -35 -40 -31 -13 0 6 9 9 17 27 36 31 19 -1 -16 -21 -21 -18 -19 -24 -28 -19 -4 17 32 32 25 18 15 15 12 3 -14 -31 -38 -33 -19 -8 -1 0 2 12 27 37 37 24 8 -6 -13 -15 -15 -22 -30 -32 -26 -8 12 25 28 23 18 20 25 21 8 -9 -25 -36 -32 -23 -12 -9 -8 -2 7 23 38 37 30 12 -1 -6 -7 -10 -20 -30 -39 -31 -14 7 15 20 17 18 23 28 28 14 -4 -21 -30 -29 -21 -18 -14 -16 -11 4 23 37 37 27 15 5 1 2 -6 -18 -34 -41 -32 -16 2 11 13 14 17 26 32 32 17 -2 -18 -25 -25 -18 -20 -22 -23 -15 2 23 34 34 23 15 13 11 7 -3 -20 -33 -38 -30 -17 -2 3 5 10 17 29 37 33 19 0 -14 -18 -16 -18 -22 -29 -29 -16 3 21 28 30 22 17 18 20 14 -1 -21 -35 -36 -28 -16 -8 -5 -2 7 18 34 39 32 17 1 -9 -11 -13 -18 -26 -35 -30 -16 4 20 24 21 18 22 24 24 15 -5 -22 -33 -32 -23 -14 -14 -13 -8 6 23 37 37 27 14 3 -2 -2 -11 -21 -33 -37 -29 -12 6 15 17 13 20 26 32 28 12 -10 -24 -29 -24 -19 -19 -18 -18 -10 11 27 36 32 21 12 7 5 1 -11 -26 -38 -38 -24 -6 4 8 10 14 24 33 34 23 4 -13 -21 -21 -18 -20 -26 -28 -19 -2 18 29 32 24 16 14 13 11 0 -19 -34 -39 -29 -14 -6 -1 2 7 19 30 38 33 17 -1 -13 -16 -17 -20 -25 -33 -30 -12 5 24 27 24 20 20 23 21 9 -10 -29 -36 -31 -20 -11 -6 -7 -2 10 28 41 36 22 7 -5 -7 -9 -16 -25 -34 -35 -22 -4 14 21 21 20 22 27 27 18 0 -19 -31 -28 -22 -17 -16 -16 -12 3 23 35 36 27 13 6 2 1 -8 -25 -34 -38 -29 -10 6 11 12 15 23 32 35 26 4 -14 -24 -28 -20 -18 -23 -24 -19 -2 18 32 33 27 16 13 11 6 -5 -20 -35 -38 -29 -14 -3 3 6 9 22 33 38 28 11 -10 -17 -18 -18 -21 -26 -30 -25 -6 12 29 28 23 20 17 17 15 1 -19 -34 -38 -30 -17 -6 -5 -2 4 20 33 38 31 13 -4 -10 -11 -12 -21 -31 -35 -29 -10 9 23 24 20 17 23 25 19 4 -17 -31 -33 -26 -18 -12 -12 -10 2 18 35 39 30 14 1 -2 -2 -9 -20 -33 -36 -28 -11 8 18 16 15 23 29 31 23 3 -15 -27 -29 -23 -19 -18 -21 -13 1 21 34 35 26 15 9 5 4 -8 -23 -37 -39 -25 -8 3 8 10 14 22 33 35 23 2 -16 -21 -21 -20 -19 -25 -25 -15 4 22 32 30 22 16 14 14 6 -10 -29 -40 -36 -21 -9 -1 -2 4 16 27 37 33 20 1 -12 -15 -15 -17 -25 -32 -29 -13 8 24 26 24 19 20 22 19 6 -14 -31 -37 -30 -18 -12 -9 -7 1 18 34 38 32 14 -1 -6 -8 -12 -22 -33 -37 -26 -7 13 19 21 18 19 27 27 19 3 -19 -29 -28 -24 -16 -16 -16 -10 6 29 39 35 22 10 2 3 -3 -14 -30 -39 -34 -19 0 10 13 13 20 29 35 27 12 -7 -22 -24 -22 -18 -21 -27 -20 -4 16 31 36 26 17 10 9 7 -5 -23 -36 -37 -27 -11 0 5 8 13 25 35 35 23 2 -12 -20 -18 -17 -22 -30 -27 -12 8 22 31 29 18 18 17 18 4 -14 -31 -40 -31 -17 -9 -5 -3 7 20 34 39 30 11 -4 -10 -12 -16 -23 -33 -35 -22 -2 16 23 22 20 21 24 24 13 -7 -25 -35 -29 -18 -13 -13 -10 -3 15 35 37 30 17 3 -2 -4 -7 -22 -34 -40 -27 -9 9 18 17 16 21 30 32 18 -1 -20 -28 -27 -20 -18 -20 -19 -8 12 31 36 32 19 9 6 4 -4 -18 -36 -40 -29 -13 2 7 9 10 22 34 36 25 3 -15 -23 -23 -18 -20 -28 -24 -15 8 25 31 29 19 16 14 13 1 -17 -34 -38 -29 -15 -4 2 1 9 24 36 36 25 6 -10 -15 -16 -17 -26 -30 -31 -16 5 23 27 25 20 17 23 18 6 -16 -33 -38 -29 -17 -11 -10 -3 7 24 36 37 24 8 -3 -6 -10 -15 -27 -38 -33 -17 2 18 20 20 20 25 29 23 4 -15 -29 -30 -25 -16 -16 -17 -12 7 25 37 35 21 9 3 3 -4 -14 -33 -39 -31 -16 3 12 12 14 23 30 34 24 5 -18 -27 -26 -20 -19 -23 -23 -10 9 28 34 31 19 14 12 10 -2 -21 -34 -38 -29 -13 1 2 6 14 25 37 36 21 2 -14 -19 -19 -19 -26 -30 -24 -8 12 28 30 23 20 19 19 11 -7 -25 -36 -35 -23 -11 -5 -4 4 16 31 41 33 16 -1 -10 -11 -13 -22 -34 -33 -24 -3 15 23 22 19 22 25 24 9 -10 -30 -33 -28 -19 -15 -14 -9 3 22 38 37 25 10 0 -2 -5 -14 -30 -38 -34 -15 2 15 18 17 20 27 30 22 3 -19 -28 -27 -21 -19 -20 -20 -8 11 31 35 29 20 10 8 3 -5 -21 -36 -38 -24 -8 3 11 10 17 27 35 33 16 -7 -20 -24 -22 -19 -26 -27 -18 0 22 33 31 22 16 15 13 4 -14 -29 -37 -32 -16 -6 0 4 10 25 36 38 24 2 -11 -13 -16 -17 -25 -33 -27 -10 11 26 27 21 19 20 22 13 -6 -28 -35 -31 -22 -12 -10 -10 4 19 33 40 30 13 -1 -6 -7 -15 -26 -37 -35 -18 3 16 21 20 19 25 31 21 3 -18 -31 -30 -21 -17 -17 -17 -5 13 33 40 32 14 7 3 -1 -10 -24 -38 -37 -23 -3 7 14 13 18 29 35 25 9 -13 -26 -26 -22 -19 -22 -24 -13 7 27 34 30 21 13 12 7 -3 -23 -38 -37 -25 -6 2 4 8 16 31 39 31 12 -6 -19 -18 -18 -22 -30 -29 -17 6 23 31 24 19 18 18 15 -1 -20 -35 -37 -24 -13 -6 -3 2 16 33 39 32 13 -1 -11 -12 -15 -23 -34 -34 -20 2 19 23 21 18 24 27 21 3 -20 -32 -34 -26 -16 -12 -12 -2 14 34 41 32 15 4 -2 -2 -13 -27 -37 -36 -18 1 13 19 18 20 30 33 22 2 -18 -28 -25 -19 -19 -22 -20 -4 17 34 37 27 15 9 6 1 -13 -29 -39 -33 -19 -3 6 9 14 22 33 36 24 2 -16 -22 -21 -19 -23 -26 -24 -5 18 31 31 23 15 16 15 4 -14 -31 -39 -30 -17 -2 2 2 14 28 36 36 19 0 -12 -16 -14 -21 -28 -33 -25 1 20 26 24 19 21 22 20 3 -18 -34 -36 -24 -14 -9 -10 -2 14 34 40 30 11 2 -6 -9 -13 -25 -34 -34 -18 5 17 20 18 20 25 27 18 -2 -23 -32 -28 -19 -16 -15 -13 1 21 37 38 22 12 3 2 -4 -19 -34 -39 -27 -12 5 12 13 18 28 34 31 13 -8 -24 -25 -21 -19 -23 -24 -11 6 28 35 28 20 12 11 6 -6 -26 -39 -37 -20 -5 3 4 9 22 33 38 25 5 -13 -19 -18 -19 -25 -28 -24 -7 19 29 28 22 18 19 17 5 -14 -32 -37 -26 -13 -5 -4 1 14 30 39 32 16 -2 -10 -12 -16 -24 -35 -33 -17 6 21 23 20 21 24 25 15 -4 -25 -35 -31 -17 -14 -14 -10 4 25 37 35 23 6 -3 -3 -9 -22 -36 -38 -26 -5 11 18 18 19 28 32 23 5 -16 -29 -28 -21 -20 -20 -19 -3 19 34 36 25 14 8 4 -2 -16 -34 -39 -30 -10 3 10 11 17 27 36 34 12 -10 -21 -23 -20 -22 -27 -25 -13 10 29 33 26 20 14 14 7 -11 -31 -38 -30 -14 -5 -2 4 12 27 39 35 18 -3 -12 -14 -17 -23 -30 -33 -18 4 22 29 23 20 22 20 14 -5 -28 -35 -31 -20 -10 -8 -5 6 26 41 35 21 4 -4 -7 -11 -23 -33 -36 -22 0 17 21 19 21 25 29 20 -1 -22 -32 -29 -20 -17 -16 -12 3 23 36 35 22 9 3 1 -9 -21 -35 -38 -23 -4 11 12 14 21 29 35 23 1 -19 -24 -24 -20 -21 -24 -17 1 23 35 32 20 14 12 7 -5 -25 -39 -36 -23 -4 4 4 9 21 36 38 24 1 -12 -20 -18 -21 -28 -30 -22 1 22 31 27 21 19 18 14 -2 -25 -38 -33 -20 -9 -4 -2 9 24 39 35 21 4 -10 -11 -14 -21 -31 -33 -21 2 20 26 21 21 22 26 15 -5 -26 -33 -27 -18 -14 -15 -10 8 28 39 34 18 5 1 -3 -11 -26 -37 -35 -19 4 16 18 17 24 31 30 16 -8 -27 -28 -24 -19 -21 -20 -10 11 31 39 29 16 9 7 2 -13 -32 -41 -32 -14 2 8 9 17 29 35 31 11 -11 -21 -21 -19 -23 -26 -24 -7 15 33 29 22 14 14 12 1 -19 -35 -36 -25 -10 -2 1 7 19 36 38 27 3 -10 -16 -14 -19 -29 -32 -23 -1 21 27 24 19 20 22 16 -5 -25 -38 -32 -20 -10 -8 -7 8 29 39 36 19 2 -7 -8 -12 -27 -37 -34 -14 6 18 20 19 23 30 27 11 -13 -30 -33 -24 -17 -17 -17 -4 17 36 36 24 11 4 3 -4 -19 -34 -39 -27 -7 12 13 14 20 31 34 24 3 -20 -27 -24 -20 -23 -24 -15 6 27 35 30 18 12 11 6 -10 -30 -38 -33 -18 -3 5 5 15 30 38 33 13 -9 -18 -20 -18 -24 -30 -25 -7 14 31 29 21 17 19 16 -1 -21 -37 -35 -23 -9 -6 -2 6 25 38 38 20 1 -9 -12 -14 -22 -35 -34 -17 8 24 24 20 21 25 22 11 -13 -31 -33 -25 -16 -13 -12 -1 17 35 38 25 9 -1 -3 -8 -22 -35 -39 -24 -3 13 18 15 20 29 31 17 -6 -25 -30 -24 -20 -20 -20 -9 11 31 37 26 15 7 7 -1 -17 -33 -40 -29 -8 3 9 12 18 33 36 24 0 -16 -21 -21 -20 -27 -27 -16 5 26 33 26 16 16 16 7 -12 -31 -39 -32 -13 -3 -1 5 16 32 41 27 7 -9 -15 -15 -19 -29 -34 -22 1 22 28 22 19 22 22 13 -8 -28 -39 -28 -15 -9 -9 -2 15 34 40 28 11 -2 -9 -10 -19 -33 -37 -25 -3 15 21 19 21 25 29 17 -6 -26 -33 -29 -20 -17 -17 -7 13 34 38 27 12 5 2 -4 -19 -35 -39 -26 -6 9 15 15 21 32 32 20 -6 -21 -26 -23 -19 -24 -23 -10 12 32 33 25 14 13 10 1 -20 -36 -38 -24 -7 4 6 11 24 33 35 19 -4 -17 -20 -18 -22 -30 -29 -11 15 28 28 22 18 19 14 -1 -22 -36 -33 -20 -8 -4 -1 10 27 39 34 18 -3 -11 -12 -16 -28 -36 -30 -9 13 27 22 22 21 26 19 -1 -24 -35 -30 -19 -15 -13 -7 9 29 40 30 13 1 -3 -5 -17 -31 -39 -27 -6 13 16 16 20 32 34 20 -5 -26 -29 -22 -20 -18 -18 -9 15 33 36 25 13 7 8 -5 -23 -36 -36 -23 -4 6 7 12 26 34 32 14 -10 -21 -22 -18 -22 -28 -21 -3 21 33 30 19 17 14 9 -6 -28 -39 -30 -16 -1 1 4 16 33 37 29 8 -8 -14 -15 -20 -31 -32 -21 2 25 29 23 20 24 20 10 -15 -32 -35 -23 -12 -10 -6 5 24 37 38 20 3 -7 -6 -14 -26 -38 -32 -12 10 19 20 19 26 28 23 -1 -23 -32 -27 -19 -17 -17 -10 12 30 37 28 14 3 2 -6 -21 -35 -38 -24 -2 10 13 15 24 33 34 16 -8 -23 -24 -20 -23 -24 -20 -3 19 35 31 20 12 11 5 -9 -30 -40 -32 -13 -3 3 8 18 33 38 24 4 -14 -19 -18 -22 -29 -29 -14 11 28 30 24 17 18 17 1 -23 -38 -35 -20 -7 -5 -2 10 31 40 32 14 -3 -11 -11 -20 -30 -35 -24 0 19 25 19 20 26 24 11 -10 -31 -33 -24 -14 -14 -12 2 24 36 36 20 5 -1 -4 -15 -29 -39 -31 -9 9 16 17 20 29 30 19 -3 -23 -29 -24 -17 -20 -19 -7 17 35 36 24 12 7 5 -5 -27 -40 -35 -17 1 8 10 18 31 34 28 5 -15 -23 -20 -20 -26 -27 -14 9 29 34 25 16 14 13 1 -21 -39 -35 -21 -6 0 3 13 30 40 30 9 -9 -15 -16 -20 -30 -34 -20 3 23 28 24 22 22 22 7 -17 -33 -35 -22 -11 -9 -4 8 28 40 34 13 0 -6 -10 -18 -31 -38 -24 -4 18 21 19 21 27 28 10 -13 -30 -32 -21 -18 -16 -13 5 26 37 34 18 6 1 -4 -15 -33 -39 -27 -5 8 12 14 24 33 30 14 -10 -25 -26 -21 -21 -25 -18 2 24 34 29 18 13 10 3 -15 -33 -38 -27 -9 2 5 10 25 37 33 16 -8 -19 -20 -20 -26 -31 -23 0 23 30 27 18 18 20 7 -15 -32 -38 -23 -11 -5 -3 8 27 39 34 15 -2 -11 -12 -19 -30 -36 -22 0 21 24 22 19 25 23 7 -17 -34 -30 -20 -13 -13 -9 6 30 38 31 13 1 -1 -7 -20 -34 -38 -24 0 15 16 18 25 31 27 7 -18 -30 -26 -20 -18 -21 -12 10 32 37 27 14 8 6 -6 -24 -38 -36 -17 1 8 9 16 29 38 25 4 -17 -21 -19 -22 -26 -28 -10 14 30 32 23 18 16 11 -6 -31 -41 -34 -16 -2 2 6 19 36 40 22 1 -12 -16 -17 -26 -33 -28 -7 18 28 24 21 22 24 13 -13 -32 -38 -24 -11 -10 -5 6 26 37 33 15 -1 -6 -8 -18 -32 -38 -24 0 20 21 19 23 30 26 7 -16 -32 -27 -18 -16 -18 -10 11 30 40 26 10 4 1 -8 -23 -40 -36 -18 6 13 12 19 29 34 23 -3 -21 -26 -20 -21 -25 -23 -5 20 37 33 20 11 10 4 -12 -32 -40 -29 -8 2 4 9 23 38 33 14 -8 -18 -16 -20 -26 -32 -21 5 24 29 23 19 19 15 1 -23 -38 -34 -19 -7 -4 1 15 32 41 27 3 -8 -11 -14 -25 -35 -29 -9 15 25 23 20 25 24 15 -10 -30 -34 -26 -16 -13 -10 5 26 38 33 15 1 -1 -8 -19 -35 -36 -21 2 16 17 18 25 33 27 2 -20 -31 -23 -18 -20 -18 -6 16 37 33 21 12 8 3 -12 -32 -41 -28 -8 8 10 13 23 35 34 13 -9 -21 -23 -19 -24 -28 -17 8 28 34 25 16 14 14 -1 -25 -38 -32 -15 -3 0 6 18 35 37 21 -1 -15 -15 -16 -25 -34 -26 -4 20 29 25 19 22 21 9 -17 -34 -35 -21 -9 -8 -3 12 32 40 27 10 -5 -8 -11 -25 -38 -34 -12 13 20 19 21 28 30 15 -11 -30 -31 -22 -17 -19 -14 7 30 39 29 14 3 1 -6 -22 -37 -35 -18 4 12 12 19 31 33 21 -4 -23 -25 -20 -20 -24 -21 -1 23 36 30 17 13 9 3 -21 -38 -37 -20 -3 3 7 17 30 36 27 1 -14 -17 -17 -23 -29 -27 -7 19 30 27 18 17 19 7 -16 -34 -38 -22 -9 -5 0 13 32 41 28 5 -8 -12 -14 -25 -35 -31 -11 16 24 21 19 25 29 10 -14 -31 -33 -22 -15 -13 -8 9 30 38 28 12 1 -3 -9 -25 -38 -34 -12 8 17 17 19 28 31 14 -11 -27 -27 -20 -19 -21 -13 8 31 37 26 13 8 6 -6 -26 -40 -34 -14 4 9 13 22 34 33 16 -7 -22 -19 -19 -25 -27 -16 8 28 33 24 15 16 12 -6 -29 -39 -30 -12 -2 0 7 24 37 35 17 -6 -15 -15 -19 -30 -32 -18 7 25 27 20 20 23 13 -7 -32 -37 -25 -16 -8 -7 5 27 42 32 13 -3 -7 -10 -22 -35 -35 -15 8 20 20 19 25 29 14 -8 -29 -32 -21 -18 -17 -13 8 31 38 28 10 5 0 -8 -27 -39 -33 -12 7 13 16 20 34 32 14 -12 -25 -24 -22 -24 -23 -13 11 30 34 23 13 12 6 -9 -31 -40 -28 -9 4 6 13 26 37 31 8 -12 -18 -19 -22 -31 -27 -9 16 30 28 19 18 19 9 -14 -35 -33 -23 -9 -6 -1 14 32 39 25 4 -10 -12 -18 -28 -36 -27 -2 17 24 22 20 25 21 0 -20 -34 -27 -18 -15 -12 -2 21 38 36 18 3 -2 -5 -19 -33 -37 -20 2 16 18 18 28 32 20 -5 -25 -28 -20 -19 -21 -15 6 29 37 26 14 7 4 -6 -28 -40 -32 -13 2 10 12 23 33 31 12 -12 -22 -21 -20 -26 -27 -12 15 32 29 21 15 15 9 -15 -35 -38 -26 -6 0 2 15 34 38 27 5 -13 -15 -18 -25 -34 -25 -2 23 29 24 20 22 19 0 -25 -38 -30 -15 -9 -7 1 25 41 35 15 -1 -7 -11 -20 -34 -34 -15 9 19 21 20 26 29 12 -12 -30 -30 -23 -17 -16 -10 15 34 38 24 10 3 -1 -13 -33 -37 -28 -4 10 14 16 28 35 25 3 -22 -26 -22 -20 -24 -19 0 26 36 28 16 10 10 -4 -24 -40 -34 -11 3 5 8 23 37 34 13 -9 -18 -18 -20 -27 -28 -11 16 30 27 20 20 20 7 -17 -36 -37 -20 -7 -5 2 17 36 35 21 0 -10 -11 -19 -31 -36 -20 5 23 23 20 21 26 14 -8 -28 -34 -24 -15 -13 -7 10 32 40 27 7 -1 -2 -15 -30 -39 -28 -5 15 17 18 26 31 26 0 -22 -29 -22 -18 -21 -16 2 28 36 28 16 9 4 -5 -28 -39 -32 -10 5 11 12 24 36 29 8 -14 -22 -20 -21 -26 -23 -5 20 33 28 19 16 14 1 -24 -39 -35 -16 -3 2 7 23 38 34 11 -8 -15 -16 -22 -32 -30 -12 15 27 24 20 22 19 6 -20 -37 -32 -18 -11 -8 0 22 40 37 16 0 -6 -10 -21 -35 -35 -16 8 23 20 20 27 29 13 -13 -32 -30 -20 -17 -17 -6 21 36 36 19 5 4 -5 -20 -37 -37 -18 4 15 14 20 30 33 16 -9 -27 -25 -22 -24 -23 -10 16 34 32 19 13 11 1 -18 -36 -37 -19 -2 3 6 21 37 33 16 -9 -19 -18 -19 -28 -29 -11 15 31 29 19 19 18 7 -18 -38 -34 -19 -8 -5 3 21 38 34 17 -2 -14 -13 -22 -33 -33 -12 12 23 20 18 25 25 6 -18 -34 -29 -17 -13 -13 1 23 39 34 16 3 -4 -7 -23 -36 -34 -11 11 19 17 23 31 27 6 -20 -28 -24 -21 -21 -18 -1 24 37 31 15 7 6 -7 -27 -39 -32 -8 4 8 15 26 36 30 5 -18 -21 -20 -22 -28 -22 0 25 32 26 16 15 10 -8 -31 -39 -27 -10 -2 3 13 32 40 25 2 -13 -14 -17 -27 -32 -21 5 23 27 23 21 24 15 -10 -34 -35 -23 -12 -8 -4 17 36 38 20 4 -6 -8 -19 -34 -36 -18 6 20 19 20 27 27 11 -15 -32 -30 -18 -17 -16 -4 22 37 33 17 6 3 -7 -24 -40 -35 -13 7 13 14 24 35 28 4 -18 -27 -22 -21 -24 -19 1 26 35 27 15 12 7 -11 -32 -40 -26 -8 3 6 15 30 38 23 -1 -17 -18 -19 -26 -32 -14 11 27 30 20 17 20 6 -17 -35 -37 -19 -8 -4 4 21 39 37 15 -5 -10 -12 -21 -32 -32 -9 16 23 20 19 25 22 3 -22 -35 -27 -16 -13 -10 8 31 39 26 9 0 -2 -14 -31 -39 -25 -1 15 19 20 28 33 17 -9 -27 -27 -22 -18 -23 -9 18 37 37 19 9 7 -2 -23 -39 -35 -13 3 9 12 23 37 30 8 -15 -23 -19 -22 -27 -23 2 27 33 23 16 15 11 -12 -32 -38 -26 -7 -2 4 17 33 37 20 -3 -14 -15 -20 -30 -33 -13 12 29 23 19 24 22 3 -21 -34 -30 -17 -10 -5 5 27 42 28 8 -6 -8 -14 -28 -39 -25 0 20 20 19 23 27 17 -8 -32 -30 -21 -17 -16 -5 19 34 33 20 6 0 -6 -23 -39 -34 -13 7 15 15 24 35 26 3 -21 -25 -22 -21 -23 -16 6 29 35 23 12 10 4 -15 -35 -37 -19 -3 5 8 21 36 37 12 -11 -19 -18 -22 -30 -27 -3 23 30 26 17 20 14 -6 -32 -39 -25 -12 -4 0 15 35 39 21 -1 -11 -12 -20 -33 -33 -14 13 24 20 20 24 23 4 -25 -34 -28 -16 -13 -9 8 32 40 28 5 -3 -6 -17 -32 -38 -21 4 15 18 20 30 28 10 -18 -30 -24 -20 -20 -19 2 26 37 29 14 6 3 -12 -31 -40 -26 -3 7 10 18 31 35 19 -10 -22 -19 -21 -27 -25 -7 19 34 27 19 16 11 -4 -28 -39 -29 -9 -1 1 14 33 40 24 0 -15 -14 -21 -30 -31 -13 14 28 26 20 21 21 1 -25 -36 -28 -15 -10 -6 11 30 40 26 3 -6 -9 -19 -32 -35 -15 10 22 19 21 28 26 6 -21 -32 -25 -17 -17 -14 6 33 38 26 8 3 -1 -16 -35 -38 -19 3 11 15 23 31 30 9 -18 -27 -22 -18 -23 -20 3 29 36 24 12 10 7 -14 -35 -37 -21 -2 4 7 21 37 33 9 -13 -19 -18 -22 -29 -25 2 25 30 23 19 17 9 -12 -34 -35 -19 -8 -5 2 23 40 32 10 -6 -12 -14 -27 -37 -27 1 22 23 20 22 26 13 -13 -33 -31 -19 -14 -12 -1 25 40 32 10 1 -3 -12 -29 -37 -26 0 15 18 20 29 32 15 -13 -28 -25 -20 -18 -18 -3 26 38 27 13 7 3 -11 -34 -38 -25 -3 9 9 21 34 35 11 -12 -24 -19 -20 -29 -23 -1 28 34 22 16 12 9 -13 -36 -36 -20 -5 0 6 24 38 33 10 -10 -15 -16 -24 -33 -22 4 24 25 19 23 21 9 -17 -36 -33 -16 -11 -7 5 27 40 29 8 -4 -8 -15 -33 -36 -20 7 19 21 20 30 25 6 -20 -30 -25 -18 -18 -14 6 35 36 23 8 3 -3 -19 -36 -33 -14 6 12 14 25 35 26 1 -22 -26 -20 -21 -24 -13 14 33 32 18 11 12 -3 -25 -40 -30 -8 2 6 16 31 38 21 -5 -19 -18 -20 -29 -28 -8 20 32 25 18 18 14 -10 -33 -37 -23 -8 -5 0 20 38 34 14 -7 -13 -14 -25 -35 -26 0 22 24 19 23 27 13 -17 -33 -30 -17 -13 -12 4 28 40 29 9 -1 -3 -19 -36 -38 -19 6 17 16 21 31 27 4 -21 -29 -22 -18 -21 -14 11 33 35 20 9 7 -4 -24 -39 -32 -10 5 9 16 27 36 22 -5 -21 -22 -19 -25 -25 -6 22 34 25 16 16 9 -9 -35 -38 -22 -6 1 5 22 37 32 10 -11 -14 -16 -27 -35 -22 7 25 28 20 21 22 6 -21 -37 -30 -14 -9 -6 10 34 38 22 1 -5 -11 -21 -37 -32 -10 12 22 18 22 30 20 -7 -28 -32 -18 -15 -17 -5 23 38 32 13 3 0 -14 -33 -38 -21 2 12 14 21 32 28 8 -18 -26 -23 -20 -25 -14 11 31 32 20 12 11 -1 -23 -40 -31 -10 1 6 14 31 38 18 -6 -20 -17 -19 -29 -28 -4 21 29 24 18 18 11 -12 -35 -35 -21 -7 -3 6 25 39 31 5 -11 -12 -16 -28 -35 -16 10 24 21 19 26 23 -1 -27 -34 -24 -12 -11 -4 17 38 33 16 2 -3 -11 -29 -39 -24 0 16 18 18 27 30 10 -18 -28 -24 -19 -21 -15 7 33 37 19 9 5 -3 -25 -36 -32 -9 8 9 15 32 35 18 -7 -23 -20 -22 -29 -22 0 26 33 23 16 14 6 -17 -37 -35 -17 -3 0 9 28 39 25 0 -13 -14 -21 -30 -30 -10 17 27 25 18 24 16 -8 -32 -34 -19 -11 -7 2 24 40 31 8 -5 -7 -16 -33 -37 -16 10 19 18 20 31 22 -1 -25 -31 -21 -17 -17 -6 18 39 32 15 4 0 -10 -32 -40 -22 2 14 14 21 34 30 4 -19 -24 -21 -20 -23 -10 14 33 31 18 11 10 -6 -30 -39 -26 -6 4 8 22 36 34 12 -13 -20 -17 -25 -31 -17 8 30 27 19 19 18 -1 -27 -38 -25 -11 -4 0 15 36 36 15 -5 -12 -13 -26 -34 -23 3 24 22 20 23 25 5 -24 -35 -25 -16 -12 -8 14 37 36 17 1 -3 -11 -29 -39 -25 2 16 16 20 30 30 7 -20 -30 -21 -18 -22 -13 12 34 33 17 7 5 -6 -30 -39 -24 -3 9 9 20 34 32 9 -17 -23 -22 -21 -30 -15 12 33 29 19 15 13 -6 -32 -37 -23 -7 0 5 18 37 32 10 -12 -16 -17 -26 -32 -15 10 28 24 19 21 19 -4 -29 -35 -23 -11 -10 0 20 39 32 10 -5 -6 -15 -31 -37 -15 9 21 19 23 29 21 -3 -29 -30 -20 -15 -16 -3 25 38 29 10 3 0 -14 -35 -35 -16 7 14 15 26 34 22 -6 -24 -24 -20 -21 -23 -2 24 38 26 13 10 4 -19 -38 -35 -13 3 4 14 29 38 21 -7 -18 -16 -21 -28 -25 1 26 28 21 17 17 5 -22 -37 -30 -13 -5 -2 15 36 38 16 -4 -12 -13 -24 -36 -23 4 23 22 20 26 21 0 -25 -34 -25 -14 -13 -5 22 38 34 13 0 -3 -14 -33 -38 -18 8 16 18 23 32 25 -5 -26 -28 -20 -18 -20 -5 23 39 27 10 7 1 -18 -38 -36 -13 5 10 15 28 38 21 -8 -22 -21 -21 -26 -22 3 27 32 22 15 14 4 -24 -39 -29 -9 -1 2 19 35 37 11 -10 -16 -16 -27 -34 -19 10 28 25 21 23 20 -6 -32 -36 -23 -12 -9 0 22 41 28 7 -5 -8 -20 -33 -32 -10 14 21 21 25 30 17 -14 -30 -28 -17 -17 -14 6 34 37 20 6 1 -5 -26 -38 -27 -3 12 13 17 33 31 7 -17 -24 -21 -20 -24 -12 17 35 29 15 11 7 -10 -33 -38 -18 0 5 11 27 38 25 -3 -17 -19 -21 -31 -27 -2 24 31 22 17 19 6 -23 -39 -29 -11 -6 -1 14 35 36 12 -7 -12 -15 -28 -34 -19 10 25 23 20 24 19 -6 -30 -31 -22 -13 -12 2 28 39 27 7 -3 -8 -20 -38 -32 -8 14 17 18 27 31 11 -16 -31 -24 -19 -21 -14 13 34 33 17 8 4 -9 -33 -38 -21 -1 8 14 25 35 25 -3 -21 -21 -20 -26 -24 -2 26 32 22 16 16 5 -22 -40 -28 -9 -1 4 18 35 35 13 -10 -16 -15 -28 -34 -18 12 27 23 19 21 16 -10 -34 -34 -19 -8 -6 4 32 40 23 1 -5 -10 -23 -38 -29 -3 18 19 20 28 28 5 -23 -30 -22 -17 -16 -6 23 40 30 12 4 0 -15 -36 -37 -12 8 12 16 27 36 14 -11 -26 -21 -20 -25 -15 9 34 31 16 11 8 -7 -31 -40 -21 -2 4 10 26 38 25 1 -17 -19 -21 -29 -25 -3 25 32 23 17 20 3 -23 -37 -26 -9 -4 1 19 37 33 11 -8 -12 -18 -32 -33 -13 15 24 22 22 25 14 -15 -34 -28 -17 -11 -8 12 34 37 18 0 -4 -12 -30 -38 -21 5 18 17 22 32 22 -5 -27 -29 -18 -20 -19 4 31 36 22 8 5 -3 -26 -39 -27 -3 10 9 20 35 31 5 -20 -20 -20 -25 -27 -5 21 33 23 14 15 3 -22 -40 -29 -12 -1 3 18 36 34 11 -9 -16 -17 -28 -33 -11 17 28 21 20 23 13 -18 -36 -31 -14 -9 -5 14 34 36 15 -2 -9 -12 -31 -36 -17 10 22 19 21 30 18 -10 -32 -26 -19 -17 -14 10 34 36 20 4 1 -8 -30 -39 -23 1 14 13 23 35 24 -3 -25 -23 -18 -23 -22 2 30 34 21 11 9 -4 -30 -39 -25 -3 7 7 25 37 29 -1 -16 -19 -21 -28 -26 0 25 29 21 18 18 1 -26 -38 -24 -10 -4 2 23 39 30 5 -8 -10 -20 -31 -29 -4 21 23 21 24 24 4 -24 -34 -23 -13 -13 -2 24 40 30 8 -2 -5 -21 -37 -31 -6 13 16 19 29 29 7 -20 -28 -21 -19 -18 -7 23 36 27 12 7 -1 -19 -38 -33 -8 7 11 20 33 32 7 -17 -22 -21 -24 -28 -8 22 32 24 14 14 4 -20 -40 -31 -10 -2 4 19 37 34 7 -11 -14 -19 -31 -31 -10 20 28 22 19 21 5 -23 -34 -26 -13 -10 -1 19 39 33 8 -7 -9 -18 -35 -32 -6 17 20 18 26 28 7 -22 -33 -20 -17 -14 -4 22 38 27 10 2 -3 -23 -39 -31 -6 10 12 20 32 31 4 -22 -26 -20 -24 -22 -4 24 34 22 13 10 -1 -25 -39 -29 -5 5 7 21 38 31 2 -18 -19 -19 -28 -26 1 27 29 20 18 18 -2 -29 -38 -23 -8 -5 4 25 39 24 1 -9 -11 -20 -35 -26 1 22 22 20 24 20 -4 -31 -33 -19 -13 -10 7 31 39 21 2 -2 -10 -28 -37 -19 7 15 16 23 31 21 -11 -30 -25 -20 -22 -16 11 35 30 15 7 4 -13 -36 -38 -16 6 10 16 29 35 14 -13 -23 -19 -23 -29 -11 18 34 26 17 15 6 -20 -39 -32 -12 -1 2 17 36 33 10 -12 -14 -19 -30 -29 -6 21 28 21 20 20 4 -26 -36 -22 -10 -9 3 26 40 27 5 -7 -10 -23 -36 -27 2 18 20 20 28 24 -5 -28 -28 -20 -15 -13 6 33 35 19 5 1 -9 -31 -35 -16 6 12 14 26 35 16 -13 -25 -19 -22 -25 -13 15 33 28 15 11 4 -17 -39 -32 -10 2 7 17 36 35 6 -17 -19 -17 -27 -27 -3 24 28 22 20 19 1 -27 -39 -22 -8 -4 5 27 37 22 0 -10 -13 -24 -37 -20 8 25 20 20 26 16 -11 -35 -29 -18 -13 -7 13 37 34 13 -1 -3 -16 -35 -34 -11 14 18 16 28 30 8 -20 -28 -21 -17 -19 -2 26 36 24 7 7 -5 -26 -38 -25 -1 8 10 24 36 24 -6 -21 -21 -21 -30 -19 10 32 27 15 14 11 -13 -36 -33 -14 -1 1 15 36 35 12 -10 -15 -16 -27 -30 -8 21 27 17 19 21 4 -26 -38 -22 -12 -8 2 28 40 24 1 -6 -11 -26 -35 -20 6 22 21 22 29 17 -12 -32 -26 -17 -17 -11 16 38 31 11 3 -2 -20 -36 -31 -7 11 12 18 31 29 4 -21 -23 -17 -24 -21 2 29 33 18 12 10 -6 -34 -37 -20 -1 7 12 30 36 16 -10 -19 -18 -25 -29 -11 19 30 24 18 19 6 -23 -37 -26 -10 -5 4 24 40 27 0 -9 -15 -24 -36 -23 6 24 22 21 25 16 -12 -32 -30 -15 -13 -6 15 36 31 9 -1 -4 -18 -36 -31 -6 13 16 20 31 25 2 -24 -26 -20 -21 -17 4 33 34 17 8 6 -10 -34 -37 -13 6 9 15 29 32 9 -18 -22 -17 -25 -26 -6 23 33 22 15 14 1 -28 -39 -22 -3 1 9 28 37 18 -5 -15 -15 -25 -33 -14 15 27 20 19 22 7 -21 -37 -24 -13 -8 1 24 40 25 4 -6 -10 -23 -38 -25 5 22 19 22 27 16 -11 -33 -27 -19 -18 -9 18 39 28 9 2 -4 -21 -40 -28 -1 13 14 21 33 23 -6 -25 -22 -20 -22 -18 12 33 29 15 11 3 -16 -39 -32 -7 2 6 21 37 29 3 -17 -19 -21 -32 -23 5 28 24 19 17 13 -11 -37 -33 -14 -5 0 18 38 33 8 -8 -10 -20 -34 -29 -1 22 21 20 24 21 -6 -31 -31 -18 -12 -10 11 36 35 12 -1 -4 -16 -36 -34 -5 15 15 19 28 28 0 -26 -29 -19 -19 -18 9 34 32 16 8 5 -15 -37 -34 -11 8 10 19 33 30 4 -20 -22 -20 -29 -21 4 29 29 17 15 12 -11 -36 -35 -13 -1 2 16 36 31 8 -13 -15 -17 -32 -26 1 23 24 19 22 17 -9 -34 -31 -16 -9 -7 17 37 35 8 -4 -6 -19 -36 -30 -1 18 20 20 28 21 -7 -30 -28 -18 -17 -12 13 37 31 13 2 -1 -17 -38 -29 -3 11 13 21 33 24 -5 -27 -25 -20 -23 -15 14 34 29 13 10 2 -20 -37 -27 -6 3 9 22 38 26 -6 -17 -16 -22 -29 -17 14 31 23 16 18 8 -19 -39 -28 -8 -4 3 26 39 23 -2 -12 -14 -26 -36 -17 13 26 19 22 25 6 -23 -34 -21 -15 -12 0 27 40 21 2 -4 -12 -29 -37 -15 9 15 18 28 31 7 -21 -28 -20 -21 -19 3 31 36 18 8 4 -11 -33 -35 -10 7 8 16 32 32 4 -19 -22 -21 -28 -22 5 28 29 19 14 12 -14 -35 -33 -11 0 3 20 37 31 2 -15 -14 -23 -36 -21 7 28 23 18 22 12 -18 -37 -26 -12 -8 0 23 39 23 3 -7 -10 -26 -36 -19 10 19 19 22 27 9 -21 -31 -21 -16 -16 4 31 37 22 6 1 -11 -34 -38 -13 8 14 16 31 30 6 -22 -24 -18 -23 -21 6 31 32 17 11 6 -15 -36 -34 -10 3 6 20 38 30 -2 -19 -18 -21 -31 -18 12 30 24 16 19 7 -24 -39 -24 -7 -4 5 28 39 22 -3 -11 -13 -26 -35 -13 17 23 19 22 24 2 -27 -33 -19 -14 -10 8 36 36 14 1 -3 -15 -35 -31 -5 14 17 19 29 23 -5 -28 -23 -18 -20 -12 18 36 25 12 6 -2 -23 -39 -23 -1 9 12 27 36 17 -13 -22 -19 -23 -27 -6 24 32 20 14 13 -5 -32 -35 -16 -3 1 15 35 30 6 -13 -15 -21 -30 -25 6 24 24 18 22 15 -14 -36 -28 -10 -9 -2 25 38 25 2 -5 -11 -27 -37 -17 14 19 18 24 26 6 -23 -32 -20 -14 -14 7 34 35 15 3 -1 -14 -34 -31 -5 13 12 21 33 25 -7 -25 -22 -20 -25 -13 17 35 26 13 10 -1 -26 -37 -22 -1 4 10 30 36 13 -13 -19 -19 -27 -28 -3 26 29 19 19 13 -12 -35 -32 -12 -6 -1 20 38 28 1 -9 -10 -24 -33 -20 13 24 19 20 24 5 -23 -32 -20 -12 -11 7 34 36 16 0 -2 -15 -33 -33 -5 15 17 21 31 21 -8 -29 -25 -19 -23 -10 18 36 25 9 6 -5 -27 -38 -19 3 7 14 29 32 11 -16 -23 -17 -27 -23 1 28 30 18 16 8 -16 -37 -28 -10 0 5 22 37 24 -3 -16 -14 -27 -31 -13 18 27 20 20 23 0 -30 -34 -19 -9 -5 13 36 35 7 -5 -9 -19 -34 -28 4 23 21 23 28 13 -17 -32 -22 -16 -16 1 29 34 22 6 1 -11 -34 -35 -10 12 12 20 31 25 -4 -26 -22 -20 -24 -13 17 35 27 13 10 0 -26 -38 -20 -3 3 11 30 36 6 -15 -18 -18 -29 -23 4 26 26 18 18 12 -17 -35 -27 -9 -5 5 27 40 20 -7 -10 -15 -28 -35 -9 20 22 17 24 20 -6 -32 -29 -15 -11 -7 19 39 28 6 -4 -6 -26 -36 -17 9 17 16 26 29 6 -24 -30 -20 -19 -16 6 35 31 14 6 1 -21 -39 -26 -1 10 10 26 35 15 -13 -22 -19 -23 -25 -2 28 31 18 15 12 -13 -35 -32 -10 0 2 21 38 24 -1 -15 -15 -25 -34 -12 18 27 20 21 21 -4 -31 -34 -17 -8 -7 17 37 31 6 -8 -9 -23 -34 -19 10 19 19 23 27 5 -24 -32 -20 -16 -14 10 35 33 10 3 -3 -21 -37 -27 2 12 11 25 34 13 -17 -26 -18 -22 -21 2 31 31 17 11 6 -16 -38 -31 -6 3 8 25 37 19 -10 -18 -17 -26 -28 -5 25 29 20 17 15 -11 -37 -30 -13 -6 1 22 39 25 -1 -8 -13 -26 -33 -12 17 22 18 24 21 -4 -31 -29 -16 -13 -7 19 37 27 5 -3 -6 -27 -38 -17 9 18 17 26 27 1 -25 -25 -18 -22 -13 15 37 26 11 8 -4 -27 -38 -20 3 9 15 31 31 5 -19 -20 -19 -26 -18 10 32 23 15 14 3 -25 -38 -23 -2 0 13 33 36 8 -11 -13 -19 -32 -23 7 27 23 19 21 7 -24 -36 -21 -10 -8 8 34 35 12 -5 -7 -18 -36 -28 2 19 18 23 29 10 -22 -30 -21 -15 -14 6 33 34 14 3 0 -21 -37 -26 0 12 14 25 33 13 -17 -26 -22 -21 -22 5 31 30 15 12 6 -18 -38 -26 -5 4 9 28 34 14 -12 -19 -19 -28 -23 1 27 27 17 19 11 -16 -38 -25 -8 -3 6 30 38 13 -6 -10 -16 -32 -26 1 24 21 20 26 13 -19 -35 -22 -12 -9 4 32 34 14 -1 -2 -20 -36 -28 1 15 15 22 31 13 -18 -27 -21 -21 -20 4 34 31 13 7 2 -20 -39 -25 -1 9 13 28 33 11 -18 -21 -18 -24 -22 7 31 28 14 15 4 -22 -36 -22 -3 2 9 32 35 10 -11 -15 -20 -31 -23 10 26 23 18 21 5 -25 -36 -19 -10 -9 13 36 32 8 -5 -10 -24 -36 -21 8 21 16 24 27 1 -27 -30 -16 -17 -10 16 36 26 7 1 -5 -27 -40 -16 9 13 17 30 27 0 -24 -23 -18 -23 -11 18 36 22 12 9 -6 -33 -34 -12 5 3 18 38 27 -4 -20 -16 -22 -28 -10 21 30 18 17 15 -9 -35 -30 -12 -4 5 24 39 23 -6 -10 -15 -31 -30 -3 22 20 20 25 16 -15 -33 -23 -12 -14 5 31 35 15 0 -4 -19 -37 -29 1 17 16 23 31 11 -22 -28 -18 -19 -17 8 34 29 12 6 0 -25 -39 -20 4 10 15 32 31 2 -20 -19 -20 -28 -16 16 31 20 14 13 -3 -30 -35 -14 0 2 17 38 27 -3 -13 -15 -25 -31 -8 20 25 20 19 16 -11 -35 -29 -11 -8 -2 28 38 18 -2 -6 -16 -34 -30 1 20 19 20 27 13 -20 -30 -20 -16 -13 6 33 32 12 1 -3 -22 -40 -22 4 11 15 29 30 3 -21 -23 -18 -24 -15 19 35 24 11 9 -7 -32 -35 -11 4 7 21 36 25 -6 -18 -16 -24 -28 -7 23 29 19 17 14 -13 -39 -26 -9 -4 5 30 37 15 -7 -11 -19 -34 -26 4 24 20 21 27 6 -25 -31 -17 -12 -10 14 36 30 6 -2 -7 -26 -37 -14 10 16 18 29 23 -5 -29 -22 -17 -19 -8 26 34 17 6 4 -13 -36 -31 -5 10 11 26 35 17 -13 -21 -18 -24 -21 6 32 26 15 15 2 -24 -36 -19 0 2 14 34 30 3 -12 -14 -22 -30 -13 20 27 18 23 19 -9 -35 -27 -14 -7 0 27 39 19 -2 -6 -15 -34 -29 2 21 18 22 29 11 -21 -31 -18 -16 -13 11 36 28 8 1 -3 -28 -39 -14 9 11 16 32 27 -4 -25 -20 -19 -23 -7 27 32 19 12 9 -15 -39 -29 -5 4 11 27 36 12 -13 -16 -18 -28 -22 9 29 24 17 18 0 -28 -34 -15 -4 -1 16 38 27 0 -12 -13 -29 -33 -7 19 20 20 26 14 -17 -32 -21 -13 -11 6 35 34 12 -2 -5 -23 -37 -21 9 16 18 28 27 0 -27 -26 -18 -19 -8 24 35 21 8 4 -13 -34 -32 -5 8 10 22 35 16 -16 -22 -17 -26 -21 7 30 22 15 13 2 -29 -36 -14 -2 1 19 36 26 -2 -15 -15 -28 -30 -5 22 24 17 22 13 -19 -35 -22 -11 -7 8 34 33 9 -8 -8 -23 -36 -17 12 20 17 25 25 -6 -29 -26 -16 -18 -3 26 36 17 4 0 -17 -37 -28 1 13 14 26 30 6 -20 -24 -18 -24 -16 16 35 24 11 10 -6 -32 -32 -9 3 7 22 36 19 -8 -19 -17 -28 -25 5 28 24 17 17 6 -26 -36 -16 -4 -2 18 37 28 1 -10 -13 -27 -33 -6 20 20 19 28 13 -18 -33 -20 -13 -11 9 36 31 10 -2 -8 -24 -35 -15 9 16 19 29 26 -10 -29 -22 -17 -20 -3 29 35 13 4 5 -20 -40 -23 4 8 10 31 33 1 -23 -17 -17 -28 -13 24 34 15 12 16 -8 -41 -29 -3 0 4 29 42 12 -16 -11 -15 -34 -27 16 30 15 16 25 -1 -37 -33 -8 -8 -7 26 45 19 -7 -4 -9 -37 -36 6 25 12 17 35 10 -32 -32 -10 -13 -19 16 46 23 -4 5 1 -39 -42 -2 18 8 17 40 23 -24 -29 -8 -19 -29 6 44 28 1 13 12 -31 -46 -9 11 -2 9 45 31 -14 -23 -7 -20 -41 -5 39 28 5 20 23 -23 -48 -15 5 -11 1 43 41 -4 -17 2 -19 -47 -16 31 26 2 26 33 -16 -48 -17 0 -22 -8 40 47 1 -10 10 -13 -50 -27 23 18 1 26 43 -4 -43 -19 -2 -27 -20 36 49 6 -4 19 -5 -53 -35 16 13 -7 26 54 7 -36 -15 1 -34 -34 28 47 10 1 29 4 -50 -43 8 7 -16 22 59 17 -27 -9 4 -36 -43 14 43 11 2 38 18 -43 -45 3 0 -24 11 60 27 -21 -5 11 -35 -53 4 41 7 1 43 30 -37 -45 -1 -5 -35 3 59 34 -15 3 19 -32 -59 -5 30 1 -4 46 41 -27 -42 3 -7 -45 -10 54 35 -10 9 30 -24 -63 -13 26 -4 -9 47 52 -17 -37 2 -5 -51 -23 48 37 -9 12 41 -14 -63 -21 18 -10 -19 43 60 -7 -31 9 -3 -57 -33 38 35 -10 15 50 -4 -61 -26 15 -19 -30 38 65 2 -24 13 4 -61 -43 28 29 -15 16 60 11 -54 -25 14 -24 -42 28 65 7 -19 25 13 -56 -54 21 24 -19 10 65 22 -48 -22 15 -27 -52 18 63 11 -16 32 26 -52 -59 10 19 -26 4 68 32 -40 -19 19 -28 -61 5 57 12 -13 38 39 -43 -61 7 14 -36 -5 67 44 -28 -13 27 -25 -72 -9 52 10 -16 41 51 -32 -60 2 8 -44 -16 65 51 -22 -10 34 -18 -74 -21 44 6 -20 40 60 -19 -57 2 10 -52 -28 56 52 -18 -4 42 -7 -75 -28 36 2 -26 40 72 -7 -51 2 12 -57 -43 46 54 -16 -1 52 5 -76 -37 29 -3 -36 34 77 4 -44 10 16 -56 -53 36 51 -13 -1 61 18 -68 -39 25 -9 -48 24 79 13 -38 13 27 -56 -65 24 45 -15 -3 66 31 -58 -41 23 -14 -58 12 79 19 -33 18 36 -50 -73 14 41 -21 -7 69 43 -49 -37 23 -12 -68 -1 74 23 -30 25 47 -43 -78 6 34 -28 -18 71 55 -39 -33 28 -12 -77 -14 66 27 -28 28 60 -31 -76 -3 29 -33 -27 68 63 -29 -30 33 -6 -79 -29 58 23 -32 31 69 -19 -74 -5 28 -41 -40 57 71 -22 -25 41 3 -82 -39 49 21 -32 28 77 -6 -70 -8 25 -46 -53 48 70 -16 -19 48 15 -79 -49 40 15 -40 24 86 8 -64 -6 28 -48 -66 36 71 -11 -19 55 26 -74 -55 34 10 -48 15 89 21 -55 -3 34 -48 -76 25 66 -8 -19 61 39 -66 -60 27 8 -58 4 87 32 -46 3 42 -43 -84 11 63 -10 -24 66 54 -55 -60 25 7 -67 -10 85 38 -43 7 53 -34 -90 -1 56 -17 -31 65 67 -45 -57 26 7 -73 -25 79 42 -36 11 62 -24 -92 -10 49 -21 -39 61 77 -30 -51 27 10 -76 -41 67 43 -34 11 73 -12 -89 -18 43 -24 -50 55 83 -20 -45 33 17 -81 -51 57 43 -38 9 81 4 -85 -22 39 -29 -60 45 88 -11 -41 36 27 -78 -63 47 38 -41 8 87 18 -77 -24 40 -33 -71 32 88 -3 -37 44 37 -74 -71 38 32 -44 -1 92 31 -68 -20 42 -30 -83 20 86 1 -37 51 51 -66 -76 28 28 -51 -9 92 46 -61 -18 47 -29 -90 5 79 2 -38 51 63 -55 -78 21 25 -58 -22 90 55 -51 -15 54 -21 -96 -11 70 1 -41 52 77 -42 -77 18 24 -67 -36 82 59 -41 -14 61 -10 -100 -21 64 -3 -45 50 85 -27 -73 16 26 -72 -50 73 64 -37 -10 71 -1 -98 -34 55 -6 -54 43 95 -14 -69 20 30 -73 -62 62 64 -34 -9 77 14 -93 -40 50 -9 -65 36 100 -3 -62 21 39 -71 -77 48 61 -32 -12 85 31 -85 -44 45 -12 -73 22 100 8 -56 27 46 -66 -86 35 58 -37 -16 90 45 -76 -45 45 -10 -85 8 98 18 -52 30 59 -58 -91 24 55 -42 -26 90 60 -64 -44 47 -7 -94 -7 93 20 -48 34 73 -47 -96 15 47 -46 -32 87 70 -53 -38 51 -6 -97 -22 85 22 -49 33 83 -34 -95 7 43 -51 -46 79 78 -43 -36 56 4 -102 -36 74 21 -52 34 93 -17 -90 4 42 -55 -60 69 83 -34 -33 62 14 -101 -49 65 18 -55 26 102 -3 -86 0 44 -58 -77 57 83 -27 -32 69 26 -94 -58 57 16 -63 21 105 10 -79 3 48 -59 -87 43 82 -24 -33 76 42 -87 -65 49 12 -73 9 107 24 -70 6 56 -51 -96 28 78 -23 -34 77 58 -78 -67 44 10 -80 -3 106 34 -63 10 65 -46 -104 15 72 -25 -38 79 70 -64 -67 43 12 -88 -19 99 41 -58 9 74 -35 -108 2 65 -27 -46 76 85 -52 -65 42 15 -93 -36 90 46 -53 11 85 -22 -107 -8 62 -30 -53 70 93 -38 -59 43 21 -95 -50 80 45 -51 12 96 -7 -106 -15 57 -35 -67 60 98 -25 -55 49 30 -94 -63 67 43 -53 6 101 10 -98 -20 54 -36 -81 51 101 -17 -53 53 41 -89 -77 58 41 -59 4 109 26 -89 -23 55 -37 -92 33 99 -12 -49 58 54 -83 -82 47 37 -64 -6 109 40 -80 -20 59 -34 -100 18 94 -5 -48 61 68 -72 -86 37 34 -70 -19 107 50 -69 -17 63 -29 -109 3 89 -5 -50 63 82 -56 -88 32 34 -76 -36 101 61 -63 -16 73 -19 -113 -11 83 -5 -57 60 94 -46 -86 30 35 -82 -49 92 67 -55 -13 79 -7 -113 -23 75 -6 -63 55 104 -31 -81 27 38 -84 -63 81 68 -50 -11 87 9 -110 -34 66 -11 -69 47 110 -16 -77 29 43 -82 -78 64 69 -47 -14 95 24 -104 -40 61 -12 -82 34 113 -3 -69 33 50 -82 -90 53 67 -46 -18 98 41 -94 -46 59 -12 -90 21 112 7 -66 36 64 -73 -99 39 63 -49 -26 101 55 -85 -46 59 -12 -102 4 107 14 -62 38 76 -62 -102 29 58 -55 -36 100 67 -71 -44 59 -7 -108 -13 101 18 -59 41 87 -49 -105 19 53 -59 -46 94 80 -60 -43 62 -1 -114 -27 92 17 -62 40 97 -33 -103 12 53 -65 -61 84 87 -50 -39 69 11 -112 -43 83 18 -66 36 108 -17 -100 9 51 -64 -75 75 92 -41 -36 79 23 -110 -52 72 18 -69 28 115 -1 -93 8 55 -66 -87 59 89 -35 -36 82 39 -105 -63 64 13 -79 17 118 13 -83 8 62 -60 -101 44 87 -32 -37 87 52 -93 -68 57 13 -86 6 119 24 -78 11 68 -57 -110 29 84 -32 -41 87 67 -83 -69 52 11 -93 -10 115 35 -72 11 79 -44 -115 15 77 -33 -50 86 84 -67 -70 51 16 -101 -28 106 42 -65 14 90 -35 -117 3 72 -38 -57 81 95 -54 -67 52 18 -106 -43 96 45 -62 15 98 -17 -115 -7 66 -40 -68 73 101 -42 -63 56 29 -106 -58 85 47 -64 13 108 -3 -111 -12 64 -40 -82 61 108 -30 -58 62 38 -103 -74 72 43 -65 6 114 16 -102 -18 65 -42 -92 49 109 -22 -53 64 52 -99 -82 63 42 -70 -1 117 30 -97 -17 66 -42 -104 31 105 -15 -55 66 66 -86 -89 52 39 -75 -13 117 44 -83 -16 72 -35 -113 17 101 -12 -57 67 79 -75 -93 45 36 -80 -28 111 56 -74 -15 77 -29 -120 1 95 -10 -56 69 93 -60 -92 37 37 -87 -43 105 65 -67 -13 85 -17 -122 -14 85 -12 -64 64 103 -44 -89 36 41 -90 -60 94 69 -60 -11 94 -1 -121 -28 78 -12 -72 56 114 -28 -85 35 44 -93 -74 83 70 -56 -12 99 13 -114 -36 72 -15 -83 47 118 -15 -78 36 51 -90 -87 69 70 -54 -16 106 31 -109 -41 71 -17 -96 32 121 -2 -75 39 64 -84 -97 56 68 -56 -22 109 47 -98 -45 67 -17 -103 15 118 7 -69 43 74 -73 -104 42 62 -59 -31 108 61 -85 -46 68 -12 -112 -1 112 12 -66 45 86 -62 -109 30 61 -63 -41 106 74 -75 -44 70 -6 -118 -14 106 15 -65 44 100 -47 -110 23 57 -68 -55 96 86 -62 -39 73 5 -120 -32 95 19 -68 41 108 -29 -108 16 56 -72 -68 87 91 -54 -36 81 16 -119 -45 84 14 -73 36 118 -13 -101 11 58 -71 -84 74 92 -46 -39 87 29 -115 -58 77 15 -79 26 123 1 -94 13 62 -69 -98 61 92 -41 -38 90 46 -107 -65 68 12 -87 13 124 17 -85 15 68 -67 -107 43 88 -38 -38 94 60 -96 -69 60 11 -98 -1 123 27 -80 17 78 -58 -117 28 85 -37 -45 94 77 -83 -70 60 12 -103 -17 120 35 -73 16 87 -45 -121 14 79 -42 -54 91 90 -67 -68 58 16 -109 -33 108 43 -70 19 98 -31 -122 3 74 -43 -64 84 100 -55 -66 59 24 -111 -49 97 43 -68 16 109 -14 -117 -6 72 -48 -78 75 107 -41 -63 64 34 -111 -65 87 44 -69 12 115 1 -113 -11 69 -46 -90 61 111 -33 -59 68 43 -107 -77 76 41 -74 4 120 19 -104 -14 70 -45 -104 47 110 -23 -57 71 58 -98 -85 62 40 -76 -6 124 35 -94 -14 71 -42 -114 29 108 -17 -56 76 74 -88 -90 54 38 -83 -18 121 48 -85 -13 78 -37 -120 11 101 -15 -58 74 88 -73 -92 47 37 -89 -32 116 59 -75 -13 83 -25 -125 -3 94 -13 -64 71 101 -60 -92 42 39 -95 -49 105 65 -68 -11 91 -12 -126 -17 86 -18 -73 65 110 -42 -88 41 42 -96 -66 95 68 -63 -10 100 2 -126 -28 80 -18 -80 56 119 -27 -85 42 48 -94 -78 82 71 -61 -12 107 18 -119 -36 73 -20 -93 44 122 -13 -78 44 55 -94 -90 67 69 -59 -18 111 35 -110 -41 69 -18 -102 30 122 -4 -73 45 68 -86 -102 54 65 -64 -24 113 52 -97 -43 70 -17 -113 14 117 4 -71 50 81 -74 -107 42 60 -67 -34 111 66 -84 -42 73 -13 -119 -6 112 11 -68 49 93 -60 -110 30 58 -70 -47 107 78 -72 -41 75 -4 -124 -20 103 13 -69 49 107 -45 -109 23 57 -74 -60 98 85 -62 -39 79 7 -124 -35 93 13 -74 45 115 -26 -105 20 57 -76 -77 86 90 -51 -36 88 20 -122 -49 84 11 -80 38 123 -11 -101 18 62 -76 -90 74 92 -48 -35 93 35 -114 -58 75 8 -85 26 126 6 -93 17 68 -72 -104 56 90 -42 -36 98 50 -106 -65 69 10 -95 14 125 17 -83 19 77 -65 -111 40 86 -43 -44 98 67 -93 -68 61 9 -103 -1 122 28 -81 21 83 -55 -118 27 85 -43 -49 96 81 -81 -68 60 11 -111 -21 116 35 -74 22 94 -45 -123 13 77 -47 -57 93 94 -66 -67 60 17 -113 -38 108 40 -71 21 106 -28 -123 1 72 -50 -71 84 104 -53 -63 64 25 -117 -55 94 42 -70 19 113 -11 -116 -4 70 -50 -84 71 110 -40 -59 68 36 -114 -71 83 41 -73 13 120 5 -112 -7 70 -49 -98 59 111 -32 -57 71 48 -110 -77 72 37 -77 4 124 24 -102 -10 71 -47 -107 43 109 -24 -54 74 64 -100 -87 63 35 -82 -7 125 37 -91 -10 77 -43 -118 26 105 -19 -56 77 78 -85 -91 53 33 -91 -23 120 49 -83 -9 82 -37 -124 9 97 -18 -61 77 92 -70 -92 48 33 -95 -39 115 59 -76 -8 91 -23 -127 -7 93 -18 -67 73 104 -56 -88 42 37 -99 -53 104 64 -67 -7 100 -9 -127 -19 83 -20 -77 66 113 -40 -85 44 42 -101 -70 91 67 -63 -7 107 7 -122 -28 77 -23 -86 53 121 -24 -81 45 49 -99 -84 80 66 -62 -12 112 22 -114 -36 74 -23 -96 41 122 -12 -75 46 60 -93 -95 63 66 -65 -16 116 39 -107 -37 71 -22 -106 25 123 -2 -73 50 73 -83 -104 52 63 -67 -27 116 55 -93 -39 70 -18 -115 9 115 3 -70 52 86 -70 -108 39 58 -69 -39 115 68 -82 -38 75 -12 -122 -8 108 8 -69 53 98 -57 -109 30 56 -78 -51 106 78 -69 -38 80 -5 -125 -26 97 10 -71 49 110 -41 -107 25 56 -78 -66 96 88 -62 -34 86 8 -126 -40 90 10 -77 43 119 -24 -104 22 60 -80 -80 85 90 -53 -33 94 23 -120 -50 81 7 -84 34 126 -6 -96 20 62 -78 -95 70 90 -49 -35 98 39 -113 -60 73 7 -91 23 128 7 -89 20 68 -73 -108 52 90 -46 -37 101 56 -104 -64 67 5 -98 8 127 20 -84 23 77 -65 -114 37 84 -45 -41 101 70 -90 -65 65 6 -108 -9 122 28 -77 24 89 -56 -120 23 80 -49 -53 96 85 -75 -66 62 10 -112 -27 114 34 -73 24 100 -40 -124 12 74 -50 -64 89 96 -64 -63 66 19 -117 -43 102 37 -71 23 108 -24 -118 3 70 -53 -76 81 104 -49 -60 68 27 -118 -58 92 37 -73 20 117 -6 -114 -3 68 -54 -88 71 109 -40 -55 73 42 -115 -70 78 34 -76 13 124 11 -108 -6 70 -54 -100 56 108 -31 -53 78 54 -105 -81 68 35 -81 2 127 26 -98 -8 72 -51 -112 38 106 -25 -53 80 70 -95 -86 58 33 -87 -10 125 41 -89 -6 79 -42 -121 23 100 -21 -57 83 82 -81 -89 53 32 -94 -26 121 50 -79 -7 86 -36 -126 7 94 -22 -62 82 97 -66 -89 50 32 -100 -42 113 59 -72 -5 93 -23 -127 -9 87 -23 -70 74 108 -52 -85 46 37 -102 -59 101 64 -69 -5 103 -6 -125 -19 80 -25 -78 64 115 -38 -79 49 45 -100 -73 87 65 -63 -6 111 12 -120 -30 76 -27 -90 50 119 -23 -76 50 53 -98 -87 74 64 -64 -9 115 29 -112 -32 74 -25 -102 39 122 -11 -71 53 66 -92 -100 61 62 -67 -18 119 46 -102 -36 73 -25 -111 21 118 -3 -68 55 76 -80 -104 49 57 -70 -29 117 61 -91 -35 73 -22 -121 2 111 2 -67 56 89 -68 -106 38 52 -76 -40 111 71 -76 -35 80 -13 -126 -11 103 5 -68 57 104 -52 -109 31 53 -79 -57 104 82 -66 -32 85 -1 -127 -29 95 5 -73 51 113 -35 -105 25 54 -82 -71 94 87 -58 -30 89 12 -124 -42 86 5 -80 44 121 -19 -100 23 57 -81 -86 79 86 -50 -32 97 26 -119 -51 81 3 -86 32 127 -4 -92 23 65 -80 -97 64 87 -50 -33 100 44 -111 -57 73 1 -98 21 128 8 -84 23 72 -75 -109 49 85 -48 -37 103 59 -98 -62 66 1 -105 2 126 21 -79 27 82 -63 -116 34 81 -50 -44 103 76 -85 -64 66 5 -111 -12 118 29 -73 29 92 -50 -120 21 74 -52 -55 100 88 -73 -61 64 10 -118 -29 110 31 -72 29 104 -35 -122 11 70 -53 -67 91 96 -60 -60 70 19 -120 -46 98 34 -71 25 114 -19 -117 4 67 -57 -79 80 105 -51 -55 74 29 -118 -59 88 31 -76 18 120 -2 -111 -2 65 -58 -94 66 107 -37 -54 78 44 -112 -71 76 33 -79 12 126 16 -102 -5 68 -56 -107 50 106 -30 -53 80 58 -103 -80 68 29 -86 0 127 30 -94 -3 75 -51 -115 34 102 -25 -55 85 73 -91 -83 58 29 -92 -13 123 41 -85 -1 82 -44 -125 18 96 -24 -58 85 88 -77 -88 54 30 -99 -30 117 51 -77 1 89 -32 -128 2 89 -24 -64 80 100 -62 -84 51 32 -105 -45 110 59 -70 0 99 -18 -128 -11 83 -27 -73 75 112 -47 -81 50 36 -104 -64 96 61 -68 -1 105 0 -124 -18 77 -30 -84 62 117 -33 -77 51 45 -104 -76 83 62 -66 -3 112 17 -117 -28 73 -28 -96 50 121 -20 -73 54 57 -98 -89 70 61 -67 -10 118 32 -107 -31 73 -31 -105 35 120 -12 -68 58 67 -91 -100 56 57 -71 -21 120 47 -99 -32 71 -25 -116 19 116 -4 -66 59 81 -80 -105 45 53 -75 -31 118 64 -86 -31 76 -20 -123 1 109 1 -68 61 94 -64 -107 36 51 -80 -46 111 70 -74 -29 81 -12 -126 -16 100 2 -72 56 107 -47 -105 32 52 -83 -60 100 81 -66 -27 87 2 -127 -31 93 3 -75 49 118 -33 -101 29 53 -85 -75 89 85 -57 -27 95 17 -123 -43 83 -1 -83 43 124 -15 -94 27 57 -84 -90 75 86 -53 -29 100 34 -119 -51 76 -2 -91 31 127 -2 -88 28 65 -79 -102 59 84 -48 -31 103 47 -107 -56 69 -1 -102 15 126 11 -81 30 76 -72 -111 45 80 -51 -36 106 64 -93 -60 67 1 -108 1 124 20 -76 32 85 -63 -117 31 75 -53 -46 104 78 -82 -60 66 4 -115 -18 116 26 -72 35 97 -49 -119 18 70 -56 -58 96 90 -68 -58 69 11 -120 -34 106 30 -72 31 107 -32 -118 11 68 -58 -71 87 98 -55 -55 72 18 -120 -51 96 30 -74 26 116 -15 -113 5 65 -59 -82 78 104 -45 -53 76 32 -118 -61 84 28 -79 20 124 2 -107 0 66 -62 -97 64 105 -39 -51 79 48 -111 -73 72 29 -83 9 126 17 -98 -2 73 -58 -108 47 103 -33 -49 84 62 -100 -83 63 26 -90 -2 127 31 -89 -3 79 -54 -118 30 98 -30 -53 85 77 -88 -85 59 26 -96 -15 123 42 -82 2 85 -43 -125 16 93 -28 -60 84 93 -73 -83 53 26 -101 -33 116 52 -73 5 93 -30 -128 1 85 -29 -65 80 104 -58 -81 51 32 -107 -50 105 56 -71 3 103 -14 -125 -12 79 -31 -77 73 113 -43 -76 55 40 -107 -64 94 58 -68 1 109 1 -120 -21 75 -34 -87 59 117 -29 -71 56 48 -104 -80 80 58 -67 -4 115 18 -113 -24 72 -35 -99 48 118 -18 -67 59 57 -98 -91 67 53 -72 -10 120 35 -105 -28 73 -33 -109 29 119 -8 -67 61 71 -88 -99 55 52 -73 -22 121 53 -93 -30 75 -25 -119 14 112 -5 -65 62 85 -75 -102 44 49 -78 -34 116 63 -81 -27 79 -21 -124 -3 106 -4 -68 61 98 -60 -105 36 50 -84 -50 108 73 -71 -27 85 -10 -127 -19 96 -3 -74 58 109 -45 -103 32 51 -88 -63 97 82 -65 -24 92 4 -128 -32 87 -3 -77 52 119 -29 -96 32 51 -88 -80 85 81 -56 -24 99 20 -122 -42 82 -3 -86 42 126 -12 -90 31 57 -87 -92 70 82 -55 -26 104 36 -114 -51 73 -6 -97 28 125 3 -84 32 67 -79 -103 57 77 -54 -31 107 53 -104 -56 69 -6 -105 12 126 11 -80 33 78 -72 -111 41 77 -54 -38 106 68 -88 -55 68 -4 -114 -4 119 20 -73 36 89 -59 -117 28 70 -57 -47 103 81 -77 -56 68 4 -118 -21 112 25 -73 35 100 -44 -117 17 67 -59 -62 98 92 -64 -52 71 10 -120 -37 100 27 -71 32 113 -26 -115 10 65 -64 -73 86 98 -51 -49 77 22 -121 -52 91 26 -75 28 120 -12 -112 5 65 -64 -87 73 103 -45 -49 79 35 -115 -66 80 24 -82 19 125 7 -102 5 68 -64 -102 57 101 -35 -45 85 49 -107 -73 69 22 -87 9 127 21 -94 4 73 -59 -110 43 99 -33 -50 88 66 -97 -79 61 22 -94 -4 126 33 -85 6 79 -50 -118 26 94 -30 -53 88 83 -83 -81 58 23 -103 -21 120 44 -77 7 89 -40 -124 11 88 -31 -59 89 94 -70 -78 55 27 -105 -38 111 50 -73 7 99 -28 -126 -1 82 -34 -69 79 106 -53 -76 54 31 -108 -55 99 54 -67 7 106 -11 -123 -13 77 -37 -80 69 111 -41 -72 56 38 -109 -69 87 53 -69 4 116 7 -117 -18 72 -35 -91 57 117 -27 -69 59 50 -103 -81 76 53 -72 -1 119 24 -109 -23 72 -37 -103 40 117 -18 -67 62 63 -96 -92 61 50 -74 -12 123 38 -99 -26 72 -35 -113 26 112 -10 -62 64 76 -86 -98 50 48 -78 -24 121 57 -88 -23 78 -30 -122 8 107 -6 -62 65 91 -72 -102 43 45 -84 -36 115 66 -77 -22 82 -16 -127 -7 99 -3 -67 64 102 -55 -97 35 45 -87 -54 107 74 -68 -21 89 -8 -129 -23 91 -6 -72 59 113 -40 -97 33 48 -89 -69 93 76 -63 -22 94 6 -124 -35 85 -9 -80 51 121 -23 -92 33 53 -90 -83 81 79 -59 -21 103 25 -120 -44 76 -8 -89 39 124 -8 -86 37 61 -87 -94 66 76 -56 -22 108 41 -107 -50 71 -9 -99 23 124 5 -81 34 69 -81 -107 51 73 -54 -31 111 56 -98 -51 68 -8 -107 9 122 13 -73 38 80 -70 -113 36 71 -59 -38 109 71 -86 -53 68 -4 -115 -9 116 18 -73 40 92 -56 -115 25 66 -62 -51 103 82 -73 -51 71 2 -119 -26 106 23 -71 39 104 -41 -115 15 63 -64 -62 95 92 -62 -48 74 11 -120 -42 97 23 -74 36 114 -24 -111 9 63 -67 -78 83 98 -50 -44 81 24 -120 -55 85 23 -77 29 122 -8 -106 8 62 -66 -91 68 99 -42 -45 84 40 -114 -67 76 19 -83 18 126 9 -98 7 67 -62 -103 55 97 -36 -45 89 56 -103 -73 65 20 -90 9 128 23 -89 8 72 -59 -116 37 95 -32 -47 90 69 -94 -76 61 18 -99 -8 124 36 -82 9 82 -49 -120 22 87 -35 -51 91 84 -78 -77 56 19 -102 -25 118 43 -76 11 91 -37 -123 7 83 -35 -62 86 97 -64 -74 54 22 -109 -41 106 46 -68 8 100 -24 -125 -6 77 -39 -70 79 106 -49 -73 56 30 -109 -57 94 49 -67 9 109 -6 -120 -12 73 -42 -81 68 114 -36 -67 60 39 -107 -73 83 51 -69 6 117 11 -113 -19 70 -40 -94 54 114 -25 -64 63 51 -100 -85 69 47 -71 -3 122 29 -103 -22 70 -40 -105 37 114 -17 -62 67 65 -93 -91 57 45 -75 -14 123 42 -92 -23 73 -35 -115 21 107 -11 -60 66 78 -81 -97 48 44 -83 -25 119 55 -82 -20 77 -30 -121 5 101 -11 -63 69 93 -66 -96 41 43 -87 -41 111 65 -71 -19 85 -18 -126 -11 95 -10 -68 66 107 -50 -96 37 41 -88 -54 101 71 -66 -16 92 -4 -126 -24 87 -8 -71 59 114 -33 -91 35 46 -92 -70 89 75 -61 -17 98 12 -122 -34 79 -11 -81 47 119 -18 -85 37 52 -91 -86 75 75 -57 -19 103 26 -114 -43 70 -12 -91 36 121 -6 -79 36 60 -86 -95 60 70 -55 -23 108 44 -104 -46 69 -13 -101 21 122 4 -75 40 71 -76 -105 46 70 -58 -31 109 59 -91 -49 66 -10 -110 5 117 14 -69 42 83 -66 -112 33 65 -62 -40 106 72 -80 -47 69 -4 -117 -13 110 19 -70 40 95 -51 -112 22 62 -62 -52 99 84 -67 -44 72 4 -121 -29 100 18 -68 41 105 -35 -111 14 59 -67 -65 91 89 -55 -44 76 13 -119 -46 89 19 -72 37 114 -20 -105 11 59 -70 -82 79 94 -47 -41 83 28 -116 -57 80 17 -78 27 121 -3 -98 8 60 -67 -94 64 96 -40 -39 87 43 -109 -64 69 16 -84 19 123 13 -90 8 66 -65 -103 46 92 -35 -43 92 58 -97 -70 63 16 -91 4 123 27 -83 12 73 -55 -114 32 88 -36 -46 90 72 -85 -73 56 15 -100 -11 119 35 -75 13 82 -48 -119 19 84 -36 -54 90 85 -73 -71 55 14 -104 -30 110 41 -68 16 91 -36 -119 4 75 -41 -60 84 97 -56 -70 55 20 -107 -44 99 46 -67 16 103 -19 -121 -4 69 -40 -74 76 106 -42 -64 57 30 -108 -62 87 44 -65 13 109 -2 -114 -13 67 -41 -83 62 109 -31 -59 62 42 -106 -72 77 45 -68 7 116 15 -105 -16 65 -43 -96 47 109 -22 -57 65 52 -99 -82 63 41 -71 -4 118 30 -95 -18 67 -40 -106 32 107 -14 -56 69 66 -87 -89 51 40 -76 -15 119 43 -85 -18 70 -36 -115 17 101 -9 -57 69 80 -74 -93 43 37 -82 -26 115 56 -73 -17 76 -28 -120 0 94 -10 -59 67 94 -61 -93 40 37 -87 -40 107 65 -67 -12 83 -15 -122 -15 85 -10 -65 63 103 -45 -88 34 39 -90 -57 94 68 -57 -12 91 -1 -120 -27 77 -13 -73 55 112 -29 -82 35 42 -90 -72 81 71 -55 -13 98 14 -116 -35 69 -14 -82 46 116 -16 -77 36 51 -87 -85 66 68 -51 -16 104 28 -107 -40 65 -16 -91 32 117 -2 -73 40 60 -81 -97 52 64 -55 -21 105 46 -96 -42 63 -17 -101 16 115 7 -66 42 73 -71 -103 40 62 -57 -28 105 60 -82 -45 63 -12 -108 0 108 12 -62 44 83 -59 -106 28 57 -61 -38 103 73 -72 -39 66 -8 -115 -17 100 17 -61 43 94 -45 -105 20 54 -65 -55 94 81 -58 -38 72 2 -113 -30 91 16 -63 41 106 -30 -102 13 51 -66 -65 82 86 -47 -35 75 13 -113 -44 80 16 -66 37 111 -12 -96 9 51 -69 -79 71 89 -41 -33 81 28 -110 -54 70 9 -73 28 116 3 -88 12 57 -65 -93 56 87 -36 -33 85 43 -101 -64 61 10 -82 14 117 18 -78 12 60 -62 -101 40 85 -34 -35 88 55 -89 -68 57 9 -89 1 114 28 -72 16 69 -55 -109 25 77 -33 -38 89 71 -77 -67 52 11 -96 -16 110 34 -65 17 80 -44 -113 12 70 -36 -46 86 84 -61 -63 51 11 -100 -30 101 38 -61 18 90 -30 -112 0 64 -40 -56 79 93 -47 -63 49 19 -103 -46 90 42 -59 17 99 -14 -108 -8 59 -42 -70 71 99 -36 -54 56 25 -102 -60 75 40 -59 14 106 3 -103 -14 58 -45 -80 56 101 -25 -50 58 37 -99 -70 66 38 -62 7 111 18 -92 -14 56 -43 -92 41 98 -17 -48 64 51 -89 -80 52 36 -68 -2 112 33 -83 -13 60 -42 -100 27 96 -14 -47 67 65 -78 -83 43 32 -74 -13 111 46 -72 -12 66 -35 -107 9 88 -10 -49 69 78 -65 -83 37 29 -78 -27 104 54 -63 -9 71 -25 -110 -3 81 -10 -51 66 89 -51 -81 33 30 -83 -40 95 60 -56 -5 80 -15 -112 -19 71 -15 -58 62 99 -36 -76 32 30 -87 -57 83 63 -48 -7 86 0 -110 -27 66 -17 -67 54 104 -21 -72 33 36 -85 -70 71 61 -48 -6 93 15 -102 -36 57 -18 -75 39 108 -8 -65 36 43 -81 -82 55 59 -47 -10 97 32 -92 -38 55 -20 -87 28 107 2 -56 38 55 -76 -90 42 54 -48 -18 98 45 -81 -39 54 -20 -93 13 101 10 -52 43 66 -64 -95 30 51 -54 -24 98 59 -70 -39 54 -16 -100 -4 93 14 -51 42 77 -51 -97 20 44 -56 -36 91 69 -56 -34 58 -8 -106 -20 85 15 -53 43 88 -38 -92 13 40 -62 -47 84 75 -48 -28 62 2 -106 -34 74 12 -54 41 96 -22 -89 10 41 -65 -62 73 80 -40 -25 69 12 -103 -44 64 9 -62 34 104 -8 -82 9 44 -63 -75 58 79 -33 -24 75 25 -97 -51 55 6 -65 25 106 8 -72 9 47 -63 -85 44 75 -30 -22 78 39 -86 -58 45 4 -75 13 105 19 -64 11 53 -57 -94 30 70 -28 -25 83 56 -76 -59 44 1 -81 -1 102 28 -58 17 61 -51 -97 18 63 -31 -32 80 66 -61 -55 41 2 -90 -16 93 32 -51 19 72 -39 -100 5 57 -33 -39 77 77 -48 -51 40 6 -91 -30 84 35 -48 21 80 -22 -98 -4 50 -37 -49 71 87 -34 -48 43 15 -91 -43 72 34 -48 22 89 -8 -92 -10 47 -41 -60 61 87 -24 -43 50 20 -92 -56 60 31 -49 15 95 6 -85 -13 43 -43 -73 45 88 -15 -38 52 32 -85 -66 46 29 -51 10 97 21 -75 -12 44 -41 -81 33 84 -11 -36 57 44 -75 -71 38 22 -57 1 98 32 -64 -12 46 -38 -91 18 77 -8 -33 61 58 -64 -72 29 19 -62 -10 94 44 -54 -8 52 -31 -95 2 71 -6 -34 62 68 -50 -69 24 16 -71 -25 86 49 -45 -3 60 -23 -98 -10 62 -10 -41 58 77 -38 -66 22 18 -74 -38 76 53 -39 1 67 -11 -94 -21 52 -14 -46 55 86 -23 -61 23 20 -76 -49 65 52 -35 1 75 2 -91 -28 45 -16 -56 46 90 -11 -53 26 25 -75 -61 52 50 -32 2 78 16 -83 -31 39 -18 -64 34 90 0 -45 30 34 -70 -72 38 44 -36 -1 86 31 -70 -32 37 -22 -73 21 88 8 -39 36 44 -63 -77 28 36 -38 -7 85 43 -60 -31 35 -22 -82 7 82 11 -37 40 55 -52 -81 17 32 -42 -16 79 55 -49 -27 39 -18 -88 -8 72 14 -34 40 64 -41 -79 8 26 -48 -28 77 60 -37 -23 44 -10 -89 -20 61 11 -35 42 75 -24 -72 5 23 -53 -40 66 64 -26 -17 48 -4 -87 -32 50 8 -38 37 81 -12 -64 2 23 -55 -51 56 64 -19 -13 55 8 -83 -39 42 4 -44 31 84 3 -57 4 27 -57 -62 42 60 -18 -11 62 22 -76 -45 34 -1 -51 23 86 14 -47 7 29 -54 -73 27 56 -17 -10 66 33 -65 -48 28 -4 -59 9 83 22 -40 12 37 -49 -76 15 50 -18 -12 68 46 -52 -46 24 -7 -64 0 77 27 -32 16 45 -41 -80 1 41 -23 -16 66 56 -39 -41 22 -7 -70 -16 67 30 -27 22 56 -30 -79 -5 33 -29 -26 61 63 -27 -36 26 -2 -75 -29 58 30 -26 23 62 -17 -71 -11 26 -31 -35 55 68 -16 -30 31 2 -75 -40 47 24 -26 23 68 -3 -68 -15 23 -37 -43 44 68 -7 -21 36 11 -71 -47 33 22 -30 19 74 10 -58 -15 20 -40 -54 31 66 -1 -17 40 20 -65 -55 23 14 -35 14 76 22 -46 -13 21 -38 -62 18 58 0 -13 48 31 -56 -56 16 8 -40 6 73 33 -37 -8 25 -36 -69 4 52 1 -13 50 42 -43 -55 9 2 -45 -7 69 39 -27 -1 29 -28 -72 -8 43 -1 -14 51 51 -29 -50 5 0 -52 -18 61 41 -17 4 37 -20 -72 -18 32 -9 -17 48 61 -19 -43 7 1 -56 -27 50 41 -13 8 45 -10 -67 -24 24 -12 -24 41 65 -8 -34 10 3 -57 -39 38 37 -9 11 54 1 -61 -28 17 -17 -35 32 65 4 -26 15 7 -57 -48 25 31 -12 10 61 15 -53 -29 13 -22 -42 25 62 13 -18 20 14 -54 -55 15 24 -14 11 65 26 -42 -25 9 -25 -49 11 58 16 -10 29 24 -44 -57 4 17 -19 5 59 37 -30 -21 11 -25 -54 -1 48 16 -6 32 33 -35 -54 -3 8 -25 -3 57 42 -19 -12 13 -23 -59 -11 40 17 -5 35 42 -21 -51 -9 2 -33 -13 50 45 -9 -8 19 -17 -60 -22 29 10 -8 33 48 -11 -43 -10 -1 -38 -23 40 43 -1 2 28 -8 -57 -30 18 4 -10 31 54 3 -34 -8 -3 -41 -32 29 45 4 7 35 1 -52 -35 9 -2 -16 27 55 13 -26 -1 -1 -41 -41 17 36 7 10 39 11 -41 -36 1 -12 -22 20 53 22 -14 2 3 -40 -45 5 27 5 12 43 22 -34 -33 -3 -14 -31 8 49 26 -4 8 12 -33 -47 -6 18 1 10 46 31 -22 -27 -5 -20 -37 -1 41 29 3 16 18 -27 -47 -13 8 -6 6 44 37 -8 -20 -5 -20 -40 -11 31 26 9 22 24 -16 -45 -19 -3 -14 -2 39 42 2 -11 -1 -19 -45 -22 20 21 9 27 31 -9 -37 -21 -9 -19 -11 31 41 11 -2 6 -14 -43 -29 9 14 9 27 36 2 -30 -21 -12 -26 -17 23 39 18 7 14 -7 -40 -35 -3 5 3 26 40 14 -17 -18 -15 -28 -25 10 34 21 14 20 2 -31 -35 -11 -4 -2 20 41 23 -6 -11 -14 -31 -29 2 22 17 17 24 10 -23 -32 -17 -9 -10 13 37 26 6 0 -8 -29 -35 -10 13 14 19 31 21 -14 -27 -19 -18 -19 4 33 29 12 8 -1 -26 -39 -18 3 9 18 34 27 -4 -20 -19 -23 -28 -6 24 29 17 15 8 -20 -37 -25 -2 0 11 32 32 5 -14 -14 -22 -31 -14 18 29 19 21 17 -13 -33 -26 -10 -9 7 29 34 11 -6 -8 -23 -37 -21 8 20 17 25 24 -5 -30 -25 -15 -16 -4 27 37 16 4 0 -16 -35 -27 1 10 17 27 28 3 -23 -22 -18 -24 -11 22 34 18 10 7 -13 -37 -28 -5 4 10 30 36 9 -15 -17 -21 -27 -17 17 29 20 18 16 -8 -36 -30 -10 -4 4 29 37 13 -6 -10 -20 -34 -20 12 24 17 23 22 -3 -31 -28 -14 -12 -1 27 36 17 0 -4 -17 -36 -25 4 16 17 25 29 2 -24 -23 -18 -19 -9 24 34 19 7 4 -13 -35 -28 -2 8 12 29 33 4 -18 -20 -20 -25 -13 20 33 17 14 10 -13 -35 -26 -5 0 9 29 33 8 -13 -13 -21 -32 -16 16 26 20 19 20 -10 -33 -26 -9 -8 4 31 35 13 -5 -11 -20 -35 -20 11 19 17 26 23 -5 -29 -24 -15 -16 2 31 36 13 2 -2 -24 -37 -18 7 13 15 31 24 -6 -25 -21 -17 -22 0 30 31 13 11 4 -23 -37 -19 1 5 16 35 26 -4 -16 -17 -24 -29 -3 26 27 18 18 5 -25 -36 -17 -5 -3 17 36 25 -4 -11 -13 -29 -30 -1 21 21 19 24 9 -24 -30 -16 -12 -8 19 37 22 3 -3 -13 -34 -32 -2 16 15 21 29 9 -21 -25 -17 -19 -12 18 36 23 7 6 -13 -34 -30 -4 8 11 26 32 10 -19 -21 -19 -28 -11 19 32 20 15 10 -14 -37 -25 -4 0 7 32 32 7 -13 -14 -23 -31 -13 20 26 17 21 12 -18 -34 -23 -9 -7 9 34 32 4 -8 -10 -26 -34 -8 19 18 20 29 14 -19 -30 -19 -15 -13 13 36 26 6 0 -8 -32 -33 -5 12 11 23 33 9 -20 -23 -18 -25 -13 18 33 20 9 9 -12 -36 -30 -3 4 11 29 34 7 -16 -16 -22 -28 -13 19 28 16 18 12 -15 -37 -23 -6 -4 9 34 32 2 -11 -11 -25 -32 -10 21 20 18 26 12 -22 -32 -17 -13 -9 15 36 25 2 -4 -12 -33 -31 -3 16 16 24 29 6 -23 -25 -16 -20 -9 23 34 19 7 3 -16 -37 -26 1 8 14 32 30 2 -21 -18 -21 -26 -4 25 29 16 13 7 -23 -36 -18 -3 2 16 38 24 -3 -14 -15 -27 -26 4 25 20 16 22 3 -28 -31 -11 -8 -2 24 38 18 -4 -6 -18 -35 -24 8 18 16 26 23 -9 -30 -22 -15 -16 1 31 31 10 1 -5 -25 -37 -13 8 12 17 33 19 -14 -23 -17 -20 -19 10 34 25 11 10 -7 -33 -32 -6 4 9 26 36 9 -14 -16 -21 -27 -17 18 29 17 16 13 -15 -35 -22 -7 -3 11 35 29 2 -10 -14 -26 -31 -3 22 19 18 25 8 -24 -30 -17 -13 -6 20 38 22 0 -3 -16 -34 -26 4 16 16 27 27 -1 -28 -22 -18 -18 0 31 31 13 6 1 -24 -37 -15 5 8 19 36 19 -14 -21 -18 -24 -18 11 30 23 13 14 -7 -35 -29 -7 0 8 28 33 8 -13 -13 -23 -31 -11 19 24 18 20 12 -18 -34 -20 -7 -6 15 37 26 1 -6 -12 -33 -29 2 20 18 22 26 3 -28 -25 -15 -14 -4 27 34 14 3 -1 -22 -35 -18 7 11 19 33 22 -12 -23 -17 -21 -19 11 33 25 11 10 -5 -32 -32 -8 5 9 27 35 8 -15 -17 -22 -29 -10 22 27 17 17 8 -21 -36 -20 -4 -1 14 37 24 -4 -8 -16 -30 -27 5 23 19 21 24 -3 -31 -27 -14 -13 2 30 33 10 -2 -5 -26 -34 -13 10 16 19 28 15 -18 -26 -19 -18 -13 16 34 21 6 5 -11 -37 -26 -1 9 14 29 28 0 -20 -19 -20 -25 -1 30 26 15 15 2 -27 -37 -11 -1 2 24 38 18 -10 -14 -18 -30 -19 15 26 19 20 16 -14 -35 -23 -11 -7 10 35 29 3 -8 -13 -31 -30 -2 19 16 22 27 3 -27 -24 -15 -16 -4 28 34 13 1 -1 -25 -36 -17 8 11 19 31 17 -16 -24 -18 -22 -17 14 33 22 12 8 -12 -36 -26 -3 5 13 31 32 -2 -18 -16 -25 -27 -2 26 23 16 17 1 -30 -32 -12 -5 3 26 36 11 -7 -10 -21 -33 -16 17 21 16 22 14 -16 -31 -17 -11 -10 16 37 24 1 -1 -13 -35 -25 4 16 15 25 25 -5 -26 -22 -16 -17 2 34 30 10 7 -4 -29 -33 -9 8 9 23 33 9 -19 -17 -18 -27 -9 24 28 16 14 7 -22 -35 -17 1 0 18 37 20 -8 -13 -16 -29 -21 11 26 17 20 17 -11 -34 -22 -8 -10 9 36 27 4 -3 -12 -31 -31 0 20 17 21 24 0 -28 -24 -14 -15 1 32 32 9 2 -5 -27 -36 -9 10 10 22 32 11 -22 -23 -20 -22 -9 22 32 15 10 4 -21 -37 -17 0 4 18 35 20 -11 -16 -17 -28 -18 13 27 19 16 15 -13 -34 -23 -6 -4 12 35 25 -1 -11 -13 -31 -27 5 23 17 20 23 -3 -31 -24 -13 -14 5 34 31 7 1 -8 -29 -33 -3 14 14 21 27 3 -26 -23 -17 -19 -4 26 31 11 6 0 -26 -35 -11 6 8 22 35 12 -17 -20 -16 -25 -12 21 29 14 15 8 -21 -36 -17 -1 1 19 36 18 -7 -15 -18 -30 -20 15 25 18 20 15 -15 -34 -20 -10 -7 16 35 24 -1 -6 -14 -32 -25 8 20 15 24 21 -8 -27 -20 -13 -15 10 35 25 6 0 -9 -34 -29 0 12 13 29 27 -3 -24 -21 -19 -22 3 31 26 13 10 -5 -33 -31 -8 3 10 29 33 2 -15 -15 -23 -29 -3 26 24 16 18 1 -31 -29 -9 -6 3 28 35 9 -9 -12 -25 -33 -7 20 19 19 25 7 -26 -28 -14 -10 -1 27 35 14 0 -4 -24 -34 -10 12 15 18 30 9 -22 -25 -15 -21 -8 25 33 14 8 -2 -25 -37 -13 6 8 20 35 12 -16 -21 -18 -26 -9 21 29 16 16 7 -22 -36 -16 -1 4 19 37 15 -10 -12 -18 -30 -15 18 24 16 21 12 -22 -34 -17 -9 -6 20 39 17 -4 -5 -19 -34 -18 12 20 17 27 15 -19 -27 -18 -15 -8 20 36 16 3 1 -19 -38 -18 9 11 18 31 18 -15 -24 -15 -22 -12 22 31 17 10 5 -21 -36 -18 2 7 19 35 19 -12 -17 -17 -28 -15 17 27 18 18 11 -22 -35 -17 -5 0 21 37 16 -8 -11 -19 -35 -16 16 22 18 23 12 -20 -31 -16 -11 -6 23 36 15 -2 -2 -20 -35 -17 14 16 18 29 13 -20 -25 -16 -19 -8 22 33 14 5 2 -25 -36 -14 6 9 21 33 13 -18 -18 -19 -26 -9 23 29 14 15 3 -27 -35 -12 0 3 25 36 9 -14 -13 -22 -31 -7 23 23 15 21 5 -29 -29 -13 -7 1 30 32 8 -6 -9 -26 -32 -6 17 17 19 27 1 -26 -23 -13 -15 2 31 29 7 1 -4 -31 -32 -3 11 13 26 27 -2 -23 -20 -18 -20 4 31 24 10 9 -8 -35 -28 -3 6 10 32 26 -6 -17 -14 -25 -25 10 28 19 16 15 -12 -36 -23 -4 -3 15 35 23 -5 -11 -16 -33 -22 11 21 16 22 16 -15 -33 -18 -12 -8 19 36 19 -1 -3 -19 -35 -16 11 15 17 29 14 -20 -25 -16 -20 -9 23 33 15 8 1 -26 -35 -11 7 7 25 34 7 -18 -18 -20 -25 -4 27 25 14 13 -1 -30 -34 -8 -1 8 29 31 4 -14 -14 -25 -28 3 24 20 19 20 -6 -32 -23 -8 -7 11 35 25 -2 -6 -13 -31 -25 9 19 15 23 20 -12 -30 -17 -15 -11 18 35 16 2 2 -19 -39 -18 8 12 18 31 15 -18 -22 -18 -22 -7 24 31 13 12 2 -29 -33 -11 6 7 27 33 6 -17 -16 -22 -27 0 26 23 15 17 -4 -32 -27 -9 -5 8 32 29 0 -10 -14 -29 -25 6 23 16 22 19 -13 -32 -19 -11 -9 17 37 19 3 -2 -18 -35 -15 11 16 17 29 12 -21 -24 -15 -20 -4 25 31 14 5 -2 -28 -33 -8 8 8 25 31 4 -21 -15 -19 -26 3 29 25 13 13 -6 -35 -28 -4 0 14 33 25 -4 -15 -15 -27 -21 13 25 17 19 11 -18 -32 -17 -8 -4 22 36 15 -3 -7 -23 -34 -10 16 16 18 25 6 -27 -26 -17 -15 0 30 28 9 3 -6 -31 -30 -2 13 12 27 26 -7 -25 -18 -19 -16 13 32 20 10 9 -16 -36 -19 4 4 18 33 14 -13 -18 -19 -28 -11 23 25 14 18 3 -28 -34 -10 -5 5 30 31 1 -10 -11 -27 -28 3 23 18 19 20 -10 -32 -18 -12 -9 15 37 21 -2 -4 -17 -36 -19 10 14 16 30 12 -21 -25 -15 -18 -6 26 31 11 6 -4 -30 -30 -5 9 9 29 30 -1 -19 -15 -21 -23 8 30 18 13 11 -14 -37 -19 -2 2 17 36 15 -10 -13 -18 -31 -13 20 23 14 19 3 -27 -27 -11 -7 3 32 32 2 -6 -11 -29 -28 4 20 15 24 20 -11 -28 -17 -13 -13 15 34 16 3 0 -18 -36 -14 10 8 21 32 9 -20 -20 -16 -21 -2 29 23 10 9 -5 -33 -28 -3 4 9 31 25 -6 -16 -15 -27 -19 14 27 16 17 9 -23 -34 -14 -4 0 24 35 9 -8 -9 -25 -32 -1 23 17 21 23 -6 -31 -22 -11 -11 11 36 23 0 -1 -16 -35 -16 12 15 17 30 15 -21 -22 -15 -18 -4 28 28 10 5 -4 -33 -30 -1 7 13 28 25 -7 -21 -16 -22 -18 16 31 16 12 8 -22 -33 -15 -1 2 24 35 7 -11 -12 -23 -26 -2 24 18 17 19 -8 -33 -24 -8 -6 13 35 21 -3 -6 -19 -34 -18 13 16 17 26 7 -25 -24 -12 -15 1 29 30 7 2 -8 -32 -27 3 13 13 29 22 -12 -23 -16 -21 -13 21 33 14 10 3 -25 -35 -9 4 7 27 30 1 -16 -14 -23 -24 7 29 17 16 12 -12 -36 -18 -5 -1 18 36 13 -8 -11 -20 -34 -8 21 20 18 22 -2 -31 -23 -11 -12 10 34 23 1 -1 -16 -33 -20 10 15 19 29 13 -20 -22 -15 -19 -3 28 28 8 6 -6 -31 -28 0 8 14 33 23 -10 -21 -15 -24 -15 20 29 14 13 5 -27 -32 -9 -2 6 27 30 3 -15 -12 -26 -24 9 25 16 18 13 -15 -32 -16 -7 -3 23 35 11 -9 -8 -24 -31 -3 18 14 21 23 -5 -29 -18 -14 -12 15 34 18 4 2 -22 -35 -14 11 10 22 30 6 -22 -20 -17 -20 5 30 23 11 7 -13 -35 -19 2 5 16 33 14 -14 -15 -18 -27 -4 23 22 15 16 -4 -32 -23 -7 -1 12 35 22 -6 -10 -17 -32 -16 17 19 18 25 4 -28 -26 -14 -12 3 34 26 3 -2 -13 -36 -21 7 14 16 29 14 -19 -26 -14 -17 -4 29 28 10 7 -5 -33 -25 0 9 12 33 20 -12 -20 -14 -25 -11 22 27 14 15 1 -30 -30 -5 1 9 32 27 -4 -13 -14 -29 -19 14 22 17 19 9 -25 -30 -10 -7 2 29 31 2 -6 -10 -30 -25 7 18 15 23 17 -16 -26 -12 -12 -5 25 30 9 4 -6 -30 -30 0 12 13 28 20 -11 -21 -14 -22 -12 22 28 13 8 0 -29 -32 -4 4 10 31 27 -4 -16 -15 -26 -18 16 27 15 17 7 -26 -30 -10 -4 3 29 30 2 -9 -13 -29 -23 9 23 15 23 11 -23 -28 -14 -12 -1 29 29 4 -2 -10 -31 -27 5 16 14 28 19 -17 -26 -17 -18 -6 29 28 9 8 -4 -31 -30 1 7 13 31 23 -12 -18 -17 -26 -13 24 27 15 12 -1 -31 -28 -4 1 9 33 23 -5 -13 -17 -28 -16 18 23 14 21 5 -26 -27 -10 -7 6 36 24 0 -6 -15 -32 -17 12 18 15 25 7 -25 -24 -15 -15 4 32 23 2 1 -15 -34 -19 6 10 16 30 8 -20 -19 -17 -19 1 30 23 9 9 -15 -36 -19 2 5 21 34 11 -15 -15 -19 -27 0 26 20 14 14 -13 -33 -20 -5 -2 20 35 12 -10 -9 -24 -31 0 20 17 21 19 -11 -32 -18 -11 -7 20 33 12 -2 -4 -27 -33 -3 16 16 25 23 -11 -26 -18 -17 -12 21 32 13 7 -1 -30 -29 -4 9 10 30 25 -9 -18 -15 -23 -12 23 28 14 12 -1 -30 -28 -4 0 11 33 24 -5 -13 -16 -29 -12 19 21 16 19 2 -28 -24 -10 -9 11 34 22 -4 -4 -18 -34 -13 14 16 18 28 1 -29 -18 -14 -14 13 35 19 2 -1 -20 -35 -12 10 11 25 29 -2 -22 -17 -18 -16 15 31 17 8 3 -22 -34 -9 5 6 29 28 -3 -18 -13 -24 -19 18 27 16 18 6 -26 -31 -9 -4 6 31 28 -3 -8 -15 -32 -15 14 20 15 25 5 -28 -24 -11 -9 7 33 22 2 -3 -17 -36 -14 11 12 21 26 1 -27 -17 -16 -16 12 32 17 5 4 -20 -33 -9 8 7 26 29 -1 -19 -15 -25 -18 15 29 13 12 4 -26 -30 -9 1 8 31 26 -3 -14 -15 -31 -16 20 22 15 19 2 -29 -24 -9 -7 9 35 22 -2 -6 -19 -33 -10 16 16 20 25 -2 -29 -19 -13 -11 14 33 16 2 -1 -23 -33 -5 11 11 26 26 -9 -22 -16 -20 -12 20 30 12 10 1 -29 -28 -2 3 11 32 24 -12 -15 -17 -27 -8 25 21 14 17 -5 -33 -21 -6 -3 16 35 13 -7 -11 -22 -31 -2 20 15 20 19 -12 -29 -17 -12 -5 25 32 10 -1 -5 -27 -28 5 14 15 28 15 -17 -24 -14 -17 -1 30 27 10 6 -8 -33 -18 5 6 19 32 7 -20 -18 -20 -23 6 27 20 13 10 -19 -34 -13 0 3 26 31 4 -13 -12 -27 -22 14 23 16 18 8 -27 -28 -9 -7 6 33 25 -1 -6 -15 -32 -14 15 15 19 27 0 -27 -20 -12 -11 15 36 14 3 0 -23 -33 -4 11 13 27 24 -10 -22 -18 -21 -9 24 27 10 11 -4 -33 -26 0 3 15 34 15 -13 -15 -16 -27 -3 26 18 15 14 -13 -35 -16 -3 0 24 32 5 -9 -11 -27 -26 9 23 15 23 11 -23 -26 -11 -11 2 30 27 2 -3 -15 -33 -15 11 14 19 28 -1 -23 -21 -13 -15 13 32 15 4 2 -25 -32 -6 7 10 29 24 -10 -20 -16 -24 -11 23 24 10 14 -4 -32 -22 -1 -1 18 34 13 -11 -14 -21 -28 1 24 17 19 14 -17 -30 -13 -8 -1 26 30 4 -6 -10 -30 -19 12 17 16 25 6 -23 -23 -13 -13 9 34 18 0 1 -21 -33 -9 11 9 24 26 -7 -23 -16 -20 -11 23 28 11 11 -2 -30 -26 0 4 14 31 14 -12 -15 -20 -29 -2 26 18 14 13 -15 -31 -15 -3 1 26 31 1 -11 -11 -29 -21 12 21 15 23 8 -26 -24 -12 -11 10 34 19 -1 -3 -19 -33 -7 16 13 23 25 -8 -25 -14 -17 -11 23 28 9 7 -7 -31 -26 3 7 17 33 12 -16 -16 -17 -24 4 29 18 14 9 -21 -33 -11 1 3 27 28 -3 -13 -14 -27 -14 17 21 15 18 -1 -30 -22 -7 -6 16 34 15 -4 -6 -24 -29 1 20 13 22 16 -15 -26 -12 -15 0 31 28 6 0 -12 -33 -19 9 9 19 30 2 -22 -17 -18 -17 15 31 13 9 1 -27 -31 -7 2 10 31 21 -11 -13 -16 -27 -4 25 21 14 15 -13 -33 -17 -4 1 24 31 2 -8 -10 -28 -24 13 20 16 21 7 -27 -24 -12 -10 12 34 17 0 -4 -22 -30 -6 14 13 24 21 -12 -26 -13 -18 -4 27 24 8 6 -11 -33 -21 7 6 19 28 5 -20 -14 -21 -21 15 27 13 13 4 -26 -27 -6 1 11 32 21 -10 -10 -18 -28 -2 25 17 16 16 -13 -30 -15 -8 -2 27 32 3 -8 -11 -31 -18 13 16 18 25 1 -25 -20 -12 -14 12 32 15 3 -3 -26 -32 0 12 11 30 19 -14 -19 -15 -22 -1 30 20 9 5 -16 -35 -14 3 6 25 30 -2 -16 -13 -26 -14 18 24 14 17 -1 -32 -22 -4 -2 18 34 11 -10 -10 -26 -26 5 21 15 23 11 -22 -23 -9 -12 6 35 23 -1 -2 -19 -33 -8 16 12 23 25 -10 -25 -14 -17 -6 24 27 9 5 -10 -34 -20 5 6 19 31 5 -18 -13 -21 -18 14 28 14 14 3 -27 -28 -4 -1 13 32 15 -13 -11 -20 -27 3 24 16 17 13 -20 -29 -11 -8 4 31 25 1 -5 -15 -33 -9 16 13 19 21 -8 -26 -16 -14 -8 26 30 6 3 -7 -34 -20 7 11 18 28 4 -22 -16 -18 -17 12 30 14 9 1 -29 -27 -2 2 13 34 17 -13 -13 -17 -24 5 27 16 14 12 -20 -30 -9 -2 6 30 27 -5 -8 -15 -29 -9 19 15 17 21 -12 -27 -15 -12 -3 26 29 5 -2 -10 -31 -18 12 14 18 27 1 -25 -17 -14 -14 19 31 8 6 -4 -30 -24 3 6 15 31 9 -18 -17 -19 -20 10 27 16 12 6 -26 -27 -6 1 10 32 18 -11 -11 -17 -27 0 24 16 17 13 -19 -29 -11 -6 3 31 24 -2 -5 -18 -32 -9 15 15 22 23 -10 -26 -13 -12 -5 26 28 4 3 -11 -33 -17 10 9 21 28 0 -24 -13 -17 -12 22 27 10 8 -5 -33 -21 3 3 18 33 7 -15 -13 -22 -21 15 25 12 15 2 -29 -24 -3 -4 16 36 14 -9 -7 -23 -27 5 21 15 20 9 -23 -25 -9 -11 10 33 16 0 -3 -22 -31 -2 14 12 27 16 -17 -21 -12 -18 1 30 21 5 5 -20 -32 -8 9 8 27 23 -10 -18 -13 -23 -3 26 22 11 10 -15 -35 -12 3 4 28 27 -4 -11 -15 -29 -11 21 19 13 18 -9 -33 -13 -6 -2 27 30 0 -5 -12 -31 -17 16 15 17 22 -5 -26 -15 -15 -8 23 30 6 3 -8 -32 -21 6 7 19 28 -1 -22 -15 -19 -13 22 28 9 11 -5 -32 -22 3 4 20 32 6 -16 -13 -25 -19 13 24 14 16 -2 -29 -20 -4 -2 17 36 8 -10 -9 -26 -21 10 19 15 22 4 -26 -21 -8 -10 15 33 12 -3 -6 -25 -25 6 13 15 26 7 -23 -18 -12 -15 17 31 12 4 0 -28 -26 2 7 15 33 11 -16 -15 -19 -20 12 27 13 11 2 -27 -24 -2 0 14 34 13 -13 -10 -23 -25 9 24 15 18 5 -27 -24 -8 -7 15 35 13 -6 -5 -25 -27 6 18 14 25 10 -23 -22 -11 -14 13 33 13 2 -3 -25 -27 2 11 14 29 10 -23 -17 -15 -18 11 29 13 10 1 -29 -27 -1 4 13 32 11 -17 -11 -19 -22 10 26 13 15 4 -28 -27 -7 -5 14 34 12 -11 -8 -24 -25 8 20 13 21 5 -25 -20 -8 -9 14 34 11 -4 -6 -29 -24 4 12 15 27 7 -23 -15 -15 -15 16 31 11 4 -4 -30 -23 4 6 17 29 6 -18 -15 -20 -17 15 25 11 13 -3 -31 -22 -1 1 18 32 5 -11 -11 -25 -20 18 20 13 20 -4 -30 -18 -6 -6 21 30 4 -7 -10 -30 -17 14 15 17 23 -4 -27 -14 -12 -8 24 27 7 2 -10 -31 -14 11 9 20 25 -7 -23 -14 -21 -8 25 25 8 8 -13 -35 -11 4 6 27 25 -8 -15 -13 -25 -4 27 19 14 12 -16 -30 -10 -3 4 29 21 -6 -8 -15 -29 -4 20 15 18 14 -18 -27 -11 -11 6 32 17 -1 -3 -23 -31 1 13 10 25 13 -20 -19 -12 -17 7 31 15 5 -1 -27 -27 3 8 13 31 8 -19 -15 -20 -21 13 27 12 12 2 -29 -23 -3 1 17 34 5 -12 -10 -26 -18 17 20 12 17 -4 -30 -18 -6 -4 25 31 3 -4 -13 -30 -15 15 15 18 23 -7 -26 -15 -13 -4 28 25 5 3 -14 -32 -10 10 9 24 23 -13 -21 -14 -20 0 29 18 8 7 -21 -32 -5 3 9 30 15 -13 -12 -16 -20 8 26 14 15 4 -28 -24 -6 -4 13 31 11 -9 -8 -25 -21 10 18 14 21 0 -29 -18 -12 -8 20 31 7 0 -10 -30 -18 10 10 17 25 -5 -25 -14 -16 -6 26 23 6 6 -15 -33 -11 8 10 27 23 -11 -17 -12 -23 -2 29 16 11 11 -22 -29 -4 -1 9 29 16 -12 -11 -19 -26 6 21 15 19 4 -26 -20 -7 -6 18 31 6 -6 -6 -27 -19 12 13 18 26 -4 -26 -15 -13 -6 24 25 4 3 -12 -32 -13 9 9 24 22 -11 -22 -12 -21 -1 28 19 5 7 -21 -30 -5 3 8 31 16 -13 -13 -18 -25 9 23 12 15 4 -28 -22 -5 -4 15 33 7 -9 -11 -28 -20 16 19 15 22 -4 -29 -14 -8 -6 27 28 2 -1 -13 -34 -9 16 12 24 20 -13 -21 -12 -16 2 31 18 6 3 -23 -30 -2 7 13 28 12 -19 -13 -17 -20 13 26 11 12 -1 -31 -19 -1 1 19 29 1 -13 -12 -26 -13 19 19 13 17 -13 -30 -13 -5 0 30 23 -4 -5 -19 -30 0 18 13 22 13 -22 -22 -13 -13 11 32 12 1 -3 -27 -22 4 9 16 29 1 -24 -14 -19 -12 22 26 9 9 -10 -32 -12 7 5 27 25 -8 -14 -15 -25 -2 25 18 16 7 -22 -28 -4 -4 9 32 10 -10 -8 -24 -24 13 18 11 23 -1 -27 -16 -9 -8 23 28 3 -2 -11 -31 -12 14 9 20 22 -13 -21 -11 -16 1 32 18 4 3 -22 -30 0 5 14 30 10 -17 -13 -19 -18 12 23 11 12 -5 -32 -19 -1 1 23 27 -3 -10 -13 -29 -6 20 14 17 13 -16 -27 -8 -8 7 32 17 -3 -6 -22 -26 7 16 12 24 6 -25 -17 -12 -10 21 28 6 4 -11 -33 -15 12 8 22 25 -9 -19 -13 -19 -2 28 17 6 5 -23 -30 -2 4 11 31 11 -15 -11 -22 -20 15 24 11 13 -6 -30 -15 -2 -1 25 26 -2 -8 -14 -29 -4 21 14 18 12 -20 -26 -10 -9 8 31 12 -2 -6 -26 -24 9 11 15 26 -1 -25 -14 -16 -9 23 23 5 4 -11 -32 -7 8 8 26 18 -14 -16 -16 -21 5 27 12 12 2 -28 -23 0 -1 17 31 4 -11 -9 -25 -14 19 16 15 16 -13 -27 -10 -7 3 30 20 -7 -4 -20 -27 5 18 14 25 5 -23 -17 -11 -11 21 29 7 3 -8 -32 -12 11 7 22 21 -12 -20 -13 -19 1 28 15 6 4 -25 -28 0 3 16 31 5 -15 -11 -23 -15 18 22 10 15 -12 -31 -11 -2 3 29 23 -9 -7 -20 -28 3 18 11 20 7 -24 -19 -8 -9 17 30 4 -2 -9 -28 -13 11 12 22 21 -14 -22 -14 -18 1 29 15 4 1 -26 -25 2 6 14 31 4 -19 -13 -22 -14 22 21 7 12 -14 -31 -11 1 3 27 20 -10 -11 -19 -25 7 22 14 17 2 -28 -20 -5 -5 20 28 1 -5 -12 -30 -9 16 13 20 16 -17 -23 -12 -13 8 31 14 2 0 -29 -22 8 9 17 27 -4 -22 -11 -18 -9 26 18 6 7 -18 -30 -4 4 8 30 11 -16 -11 -18 -18 15 24 11 15 -6 -32 -14 -4 0 28 24 -5 -8 -13 -28 2 21 13 20 8 -24 -19 -8 -10 16 30 7 -1 -9 -32 -14 12 10 19 21 -16 -21 -11 -14 4 30 15 5 1 -26 -25 4 5 17 28 0 -19 -11 -22 -9 24 20 9 10 -18 -30 -6 0 7 30 13 -10 -8 -20 -20 13 21 13 19 -5 -29 -14 -5 0 29 23 -2 -4 -17 -28 1 16 13 20 9 -22 -18 -9 -11 18 29 5 3 -9 -32 -9 8 7 22 20 -15 -18 -12 -20 8 29 13 8 -1 -30 -21 2 4 20 26 -3 -14 -12 -25 -4 23 17 14 10 -22 -24 -6 -4 13 32 8 -10 -7 -26 -17 17 15 15 20 -14 -26 -11 -10 5 33 14 -2 -3 -22 -24 7 10 15 25 -3 -21 -14 -17 -6 26 22 6 5 -19 -29 -2 5 11 30 10 -16 -11 -20 -18 17 22 10 11 -11 -33 -10 -1 3 27 19 -7 -9 -19 -24 8 21 11 18 0 -29 -15 -6 -3 24 25 0 -3 -15 -30 -1 16 12 22 9 -22 -17 -9 -11 19 28 7 4 -8 -31 -9 9 8 25 17 -18 -16 -14 -19 12 27 11 8 0 -30 -18 3 4 24 26 -7 -10 -14 -25 2 23 14 15 5 -26 -21 -4 -4 19 28 1 -7 -12 -28 -9 19 14 17 15 -20 -23 -9 -12 14 30 6 -1 -8 -30 -16 12 8 18 20 -14 -23 -11 -16 5 29 12 4 0 -29 -20 5 3 18 28 -6 -18 -13 -22 -2 26 16 11 7 -25 -23 -2 -1 17 29 1 -11 -9 -26 -8 21 16 14 13 -19 -25 -6 -7 11 31 7 -4 -7 -29 -16 14 11 18 19 -14 -24 -9 -14 5 30 12 2 -3 -27 -21 6 8 17 25 -8 -18 -11 -21 -1 28 16 7 4 -26 -24 1 1 18 30 -2 -15 -12 -22 -6 23 16 12 11 -22 -25 -4 -4 14 32 5 -10 -8 -26 -13 16 14 16 17 -17 -23 -8 -12 9 32 7 -2 -5 -26 -17 10 11 18 21 -14 -21 -12 -18 5 30 10 4 1 -29 -19 7 5 20 24 -7 -17 -13 -24 1 28 13 10 5 -28 -22 1 1 21 27 -1 -11 -13 -26 -3 22 12 16 8 -23 -21 -5 -7 17 29 1 -5 -12 -30 -9 16 9 22 13 -19 -19 -10 -11 15 30 5 1 -9 -30 -9 11 8 21 19 -15 -17 -13 -17 13 27 10 9 -6 -31 -13 4 6 25 21 -11 -11 -16 -22 9 24 11 14 -3 -29 -15 -5 0 26 23 -6 -6 -18 -24 7 19 13 20 0 -27 -14 -10 -4 25 21 -2 0 -19 -27 4 13 11 26 3 -22 -14 -16 -6 26 20 5 4 -19 -28 -1 7 11 28 4 -20 -12 -20 -9 24 19 8 10 -21 -27 -2 -2 13 30 5 -11 -10 -24 -13 21 14 14 14 -17 -24 -6 -7 14 28 7 -5 -11 -27 -11 16 12 18 16 -17 -21 -9 -13 11 30 8 3 -7 -30 -12 12 8 21 18 -15 -16 -14 -18 11 25 9 8 -5 -31 -12 4 4 27 20 -11 -12 -17 -21 12 22 10 16 -5 -30 -11 -3 3 29 18 -8 -6 -19 -23 11 17 13 20 -7 -26 -12 -10 0 31 16 -1 -1 -22 -21 11 11 14 24 -8 -22 -12 -15 2 29 14 4 2 -28 -22 6 4 18 25 -7 -18 -12 -22 1 27 13 11 2 -29 -19 0 -1 22 28 -6 -9 -15 -25 4 23 13 16 1 -29 -16 -5 -3 24 22 -2 -2 -18 -26 6 16 12 21 0 -26 -11 -11 -5 27 18 0 1 -22 -25 5 9 13 27 -2 -19 -11 -20 -4 25 15 7 4 -24 -22 4 3 18 29 -4 -12 -10 -23 -1 25 12 13 3 -26 -18 -2 -3 24 27 -3 -8 -14 -26 1 20 11 23 2 -26 -13 -8 -4 24 21 -1 -3 -19 -28 6 12 13 25 0 -22 -10 -14 -3 29 17 3 4 -24 -23 4 6 17 28 -5 -17 -12 -21 1 25 12 9 2 -28 -18 1 0 22 25 -7 -11 -14 -25 6 20 10 16 -1 -28 -14 -5 -3 27 20 -5 -4 -21 -25 7 14 15 22 -5 -25 -11 -12 1 30 14 -2 0 -21 -21 8 6 17 24 -9 -20 -13 -19 5 27 9 6 -1 -27 -16 4 2 24 21 -13 -13 -15 -21 10 21 10 15 -5 -28 -10 -2 4 28 14 -7 -7 -22 -20 13 14 12 17 -13 -26 -9 -11 7 29 10 -1 -5 -28 -14 13 8 19 19 -17 -16 -12 -15 13 28 4 6 -10 -31 -8 8 7 23 13 -18 -11 -18 -14 18 19 7 11 -15 -27 -4 0 11 30 7 -13 -8 -23 -10 20 14 14 11 -24 -22 -5 -5 17 27 1 -2 -12 -28 -5 16 12 22 6 -24 -14 -11 -8 24 21 2 3 -20 -26 1 9 12 25 -4 -19 -11 -19 -2 26 14 8 4 -27 -21 3 2 20 23 -6 -13 -13 -22 5 23 9 14 -3 -29 -10 -4 1 27 18 -9 -6 -21 -22 13 16 11 18 -10 -26 -8 -12 7 31 9 -2 -5 -29 -15 12 9 19 16 -17 -19 -11 -16 17 28 4 5 -12 -30 -6 7 8 26 10 -19 -11 -19 -10 22 17 8 9 -19 -25 -1 0 16 27 1 -10 -9 -25 -3 23 9 17 5 -26 -15 -4 -2 26 22 -4 -4 -18 -25 6 14 13 22 -6 -25 -9 -13 1 29 13 -1 -4 -28 -16 10 7 20 20 -15 -16 -12 -18 12 25 5 8 -9 -29 -5 3 7 29 11 -13 -10 -20 -12 20 16 11 9 -20 -24 -1 -5 14 27 1 -7 -10 -28 -4 19 9 18 5 -26 -13 -8 -4 24 21 -2 -1 -18 -25 7 11 13 23 -8 -19 -8 -14 3 28 10 3 -1 -29 -16 7 5 24 18 -14 -13 -15 -18 15 21 6 13 -12 -28 -6 0 8 28 5 -12 -8 -24 -10 18 11 15 9 -22 -22 -5 -7 20 27 0 -5 -15 -27 4 14 10 23 0 -24 -10 -13 -1 28 14 2 0 -26 -19 8 6 19 22 -13 -15 -10 -16 11 24 7 7 -9 -30 -6 3 7 29 7 -13 -9 -21 -11 21 15 11 10 -22 -22 -3 -4 18 27 -2 -6 -12 -29 1 18 11 21 2 -26 -11 -9 1 28 15 -2 1 -24 -20 11 11 17 19 -14 -19 -11 -15 13 24 5 5 -8 -30 -6 6 7 28 9 -16 -9 -19 -12 22 15 8 9 -22 -20 -2 1 17 25 -5 -9 -13 -24 4 20 9 16 -1 -28 -9 -7 1 29 14 -8 -5 -25 -17 14 8 17 17 -18 -19 -10 -11 14 25 4 2 -12 -27 -3 10 9 27 3 -21 -8 -16 -6 26 14 6 5 -24 -19 6 1 19 22 -10 -10 -16 -22 10 21 8 14 -11 -29 -5 -2 8 30 8 -8 -6 -24 -10 18 11 18 9 -24 -15 -5 -8 23 23 -1 1 -19 -25 6 11 12 24 -7 -21 -10 -17 5 27 9 5 -2 -29 -9 6 5 25 13 -16 -11 -18 -13 21 18 7 8 -20 -24 0 -3 16 27 -1 -11 -11 -24 3 20 10 17 0 -27 -10 -5 2 28 13 -5 -3 -24 -15 14 10 14 15 -16 -17 -8 -11 18 24 1 1 -14 -28 3 9 11 26 -1 -19 -11 -17 0 25 10 8 2 -28 -14 4 2 24 18 -13 -8 -18 -18 17 17 9 12 -18 -25 -2 -4 13 29 -1 -8 -10 -25 0 18 9 19 -1 -26 -11 -8 0 26 13 -4 -4 -25 -15 13 6 19 15 -16 -16 -9 -13 18 23 3 4 -16 -26 1 5 14 25 -3 -16 -11 -20 1 24 10 10 -2 -28 -11 1 3 27 14 -11 -6 -21 -13 18 15 13 13 -18 -20 -3 -4 17 26 -1 -2 -14 -27 6 14 10 22 -5 -24 -9 -12 5 29 9 0 -4 -28 -11 9 6 24 13 -19 -10 -15 -10 22 18 4 7 -21 -20 4 1 17 25 -8 -12 -13 -22 9 20 7 13 -9 -25 -5 -4 6 30 7 -8 -7 -25 -4 18 8 19 6 -23 -13 -6 -4 25 18 -1 0 -21 -19 11 9 16 16 -15 -16 -9 -14 15 26 6 6 -12 -27 0 7 11 27 0 -16 -9 -19 1 24 9 9 0 -28 -10 0 3 27 14 -13 -8 -21 -12 19 12 12 11 -24 -18 -3 -6 21 24 -3 -3 -17 -25 8 14 11 20 -11 -21 -5 -11 10 27 6 2 -6 -29 -4 10 7 25 1 -20 -9 -17 -6 25 10 5 2 -28 -15 3 2 26 16 -14 -8 -17 -15 17 15 12 11 -21 -20 -2 -3 19 25 -5 -6 -13 -24 8 17 9 19 -7 -22 -6 -10 7 29 6 -1 -7 -27 -4 14 9 22 5 -23 -10 -15 -5 27 13 4 1 -26 -16 8 4 22 16 -14 -11 -15 -15 19 17 8 9 -19 -24 -1 -2 17 22 -5 -8 -14 -23 9 18 10 16 -11 -26 -4 -7 9 28 4 -3 -9 -27 -1 14 7 21 2 -24 -8 -12 -2 27 10 2 -2 -27 -12 9 7 23 11 -18 -11 -13 -12 21 16 3 5 -22 -20 3 1 18 22 -12 -9 -14 -19 14 18 9 13 -14 -23 -1 -5 14 26 -2 -8 -9 -25 4 16 10 19 -3 -24 -6 -10 5 30 5 -1 -6 -29 -6 11 7 23 5 -23 -12 -14 -3 24 15 3 0 -28 -16 7 3 22 16 -16 -10 -15 -13 22 15 7 8 -23 -20 1 -1 20 23 -10 -7 -16 -21 13 16 9 14 -16 -23 -5 -8 15 26 0 -5 -14 -26 4 12 9 21 -7 -21 -7 -13 8 26 5 2 -7 -28 -3 9 9 25 2 -18 -9 -16 -2 24 8 8 -1 -28 -10 4 6 26 9 -13 -7 -20 -8 21 11 12 7 -24 -14 -1 -2 24 16 -9 -4 -21 -17 15 10 14 14 -19 -16 -6 -8 22 20 -3 -1 -20 -21 11 10 14 20 -13 -18 -8 -14 18 21 5 6 -15 -25 2 4 12 24 -6 -14 -11 -19 10 22 6 11 -9 -27 -3 -1 10 27 1 -10 -10 -23 3 19 11 17 -2 -27 -7 -7 6 26 6 -6 -8 -28 -4 14 8 20 3 -24 -10 -12 -1 26 11 1 -2 -28 -9 10 6 22 8 -20 -10 -14 -7 21 12 6 2 -27 -14 5 3 23 15 -12 -7 -18 -11 20 12 10 8 -24 -18 0 -4 22 19 -8 -5 -19 -17 14 9 13 14 -20 -18 -6 -7 20 20 -3 0 -18 -22 9 7 14 19 -13 -16 -7 -11 18 21 2 4 -16 -23 4 2 13 23 -9 -13 -11 -19 13 21 8 11 -16 -22 -1 -1 14 25 -5 -8 -12 -25 7 16 7 17 -12 -23 -4 -8 12 27 1 -2 -13 -25 5 13 9 20 -10 -20 -6 -11 9 25 5 3 -12 -26 1 8 12 24 -4 -18 -9 -19 6 24 5 8 -7 -27 -2 3 9 25 0 -12 -10 -22 4 21 7 13 -3 -26 -4 -2 7 28 2 -8 -6 -26 -1 18 9 19 -3 -24 -9 -9 4 27 6 1 -5 -28 0 12 9 23 2 -21 -8 -15 4 26 8 5 -5 -27 -5 7 5 26 4 -16 -9 -19 0 21 8 10 -5 -27 -6 0 3 28 5 -13 -5 -23 -3 19 7 15 1 -25 -9 -7 3 27 7 -4 -6 -27 -4 14 7 21 2 -21 -7 -12 2 27 9 1 -6 -26 -5 10 8 24 2 -17 -8 -17 1 26 8 8 -5 -27 -5 4 6 27 3 -13 -8 -22 0 21 7 13 -4 -25 -6 -2 6 28 3 -7 -7 -23 -2 17 7 19 -3 -26 -5 -8 5 27 4 -1 -8 -24 -1 11 9 21 -3 -20 -8 -15 7 26 5 4 -6 -27 -1 3 7 25 -2 -14 -8 -22 5 22 7 12 -10 -27 -2 0 13 27 -2 -9 -11 -24 6 17 10 18 -9 -24 -5 -7 13 27 -1 -4 -13 -24 4 10 10 20 -10 -21 -7 -10 14 22 2 4 -15 -24 5 5 13 19 -12 -14 -11 -16 15 19 5 9 -15 -21 4 2 16 20 -9 -8 -16 -18 17 16 8 13 -18 -19 0 -4 20 19 -6 -3 -18 -18 14 12 14 13 -21 -13 -6 -8 22 17 -4 1 -23 -16 12 6 19 13 -19 -10 -12 -8 24 12 2 2 -24 -14 5 2 22 10 -16 -10 -17 -7 23 9 10 3 -27 -9 1 4 25 7 -10 -6 -21 -6 18 9 15 2 -24 -6 -5 4 28 4 -4 -6 -26 0 12 7 21 -2 -22 -7 -12 7 27 5 2 -8 -24 1 7 9 23 -6 -16 -8 -16 11 22 3 9 -15 -23 2 1 15 23 -9 -9 -12 -19 11 17 9 12 -17 -22 -1 -4 19 19 -6 -4 -17 -17 14 9 14 12 -21 -14 -6 -6 22 15 -3 0 -23 -12 11 6 19 11 -20 -10 -10 -6 25 10 4 0 -25 -10 7 4 23 5 -17 -6 -19 -1 23 7 10 -3 -26 -5 1 8 27 1 -11 -7 -23 2 19 6 14 -8 -24 -4 -6 11 27 -2 -2 -13 -24 8 10 12 19 -12 -17 -6 -11 17 21 -3 3 -20 -18 7 5 17 16 -15 -9 -13 -11 20 15 4 5 -25 -14 9 1 22 11 -16 -4 -19 -7 23 9 14 0 -24 -6 -2 2 26 7 -8 -5 -25 1 17 7 19 -5 -23 -5 -10 9 25 2 0 -11 -25 4 9 10 19 -10 -18 -6 -13 16 20 2 7 -17 -22 7 4 16 18 -13 -9 -14 -13 20 12 6 6 -24 -14 1 -1 24 10 -11 -6 -21 -6 19 8 13 1 -24 -8 -5 4 28 5 -6 -7 -25 -2 12 8 20 -4 -23 -8 -13 11 25 2 1 -13 -23 4 6 12 21 -12 -12 -11 -15 15 19 4 5 -23 -18 3 1 22 15 -11 -6 -18 -11 20 10 11 3 -24 -9 -4 1 27 8 -9 -6 -20 -3 15 8 19 -3 -23 -5 -9 8 23 2 0 -11 -23 5 9 12 20 -12 -15 -7 -14 15 19 1 5 -20 -18 5 4 19 16 -14 -7 -15 -10 21 9 6 3 -24 -11 0 3 25 6 -10 -5 -21 -1 19 7 14 -5 -24 -4 -7 11 26 0 -1 -12 -23 8 11 11 17 -15 -16 -5 -10 19 18 -1 3 -21 -16 11 3 19 13 -17 -7 -15 -6 22 11 7 1 -26 -6 4 5 25 0 -13 -5 -20 4 21 5 13 -10 -23 -2 -4 13 21 -7 -3 -14 -19 12 12 12 13 -18 -13 -5 -7 24 15 -4 -2 -24 -11 14 3 20 4 -18 -7 -12 2 23 5 5 -5 -26 -1 5 9 25 -5 -13 -9 -18 13 17 5 9 -16 -20 2 -2 19 18 -12 -3 -17 -13 17 8 12 7 -24 -11 -3 0 26 5 -6 -5 -24 0 14 8 21 -6 -20 -3 -12 12 24 1 5 -16 -23 8 5 13 18 -15 -9 -11 -9 21 11 5 3 -23 -10 6 1 23 8 -14 -7 -20 -2 19 6 14 -8 -25 -3 -3 11 23 -3 -5 -10 -21 11 11 12 14 -16 -16 -5 -8 21 16 -3 -1 -23 -12 12 6 20 5 -20 -6 -13 0 24 2 4 -6 -26 2 3 9 24 -10 -10 -9 -18 16 16 5 10 -20 -17 2 -2 20 16 -10 -7 -18 -10 20 7 14 0 -24 -5 -8 4 24 2 -2 -9 -24 5 9 9 18 -10 -17 -6 -12 18 17 -1 3 -21 -15 10 3 20 12 -18 -7 -15 -3 24 7 7 -6 -27 -3 2 7 25 -4 -10 -10 -20 12 16 7 12 -17 -17 0 -4 23 15 -6 -2 -21 -11 17 5 16 1 -22 -5 -9 4 24 3 0 -9 -24 6 8 9 21 -10 -13 -5 -12 20 16 0 4 -23 -15 5 1 22 10 -14 -7 -18 -1 21 6 9 -5 -26 -1 -1 9 25 -4 -8 -12 -21 11 12 10 11 -18 -15 -1 -5 24 11 -6 -2 -22 -8 13 6 18 1 -19 -5 -11 6 22 1 2 -13 -24 4 4 14 18 -14 -10 -10 -10 21 10 3 3 -24 -9 2 2 24 4 -11 -6 -21 5 19 5 13 -11 -20 -1 -6 18 20 -8 -2 -15 -16 16 8 12 7 -23 -8 -8 0 26 4 -2 -6 -25 1 9 8 20 -8 -15 -7 -11 17 18 2 4 -20 -16 7 2 20 10 -13 -7 -18 -3 24 8 11 -4 -26 -3 -1 10 23 -6 -5 -11 -18 13 11 11 10 -21 -11 -2 -2 24 9 -4 -2 -24 -3 14 6 19 -6 -18 -4 -12 14 21 1 5 -16 -20 9 2 17 13 -17 -7 -14 -4 23 7 5 -2 -23 -1 3 8 25 -6 -10 -10 -18 13 12 7 11 -18 -13 1 -1 23 11 -9 -4 -23 -4 15 6 18 -4 -21 -4 -8 12 23 -2 2 -14 -20 8 5 15 15 -18 -9 -11 -6 24 8 2 -2 -26 -3 4 7 22 -6
0.000000 0.049907 0.099628 0.149166 0.198522 0.247699 0.296699 0.345523 0.394174 0.442652 0.490961 0.539101 0.587075 0.634885 0.682531 0.730015 0.777340 0.824507 0.871517 0.918372 0.965074 1.011623 1.058022 1.104272 1.150374 1.196330 1.242141 1.287808 1.333333 1.378718 1.423962 1.469069 1.514038 1.558872 1.603571 1.648137 1.692570 1.736873 1.781045 1.825089 1.869006 1.912795 1.956460 2.000000 2.043417 2.086711 2.129885 2.172938 2.215872 2.258687 2.301386 2.343968 2.386435 2.428787 2.471026 2.513152 2.555167 2.597071 2.638865 2.680550 2.722126 2.763595 2.804958 2.846215 2.887367 2.928415 2.969359 3.010201 3.050941 3.091580 3.132119 3.172558 3.212898 3.253140 3.293285 3.333333 3.373285 3.413142 3.452904 3.492573 3.532148 3.571630 3.611020 3.650319 3.689527 3.728645 3.767674 3.806614 3.845465 3.884229 3.922905 3.961496 4.000000 4.038419 4.076753 4.115003 4.153169 4.191253 4.229253 4.267172 4.305009 4.342765 4.380440 4.418036 4.455552 4.492989 4.530348 4.567629 4.604832 4.641958 4.679008 4.715982 4.752880 4.789703 4.826451 4.863125 4.899726 4.936253 4.972707 5.009089 5.045398 5.081636 5.117803 5.153899 5.189925 5.225881 5.261768 5.297585 5.333333 5.369014 5.404626 5.440170 5.475648 5.511059 5.546403 5.581681 5.616894 5.652041 5.687123 5.722141 5.757095 5.791984 5.826810 5.861573 5.896273 5.930911 5.965486 6.000000 6.034452 6.068843 6.103173 6.137442 6.171652 6.205801 6.239891 6.273922 6.307893 6.341806 6.375661 6.409457 6.443196 6.476877 6.510501 6.544069 6.577579 6.611034 6.644432 6.677775 6.711062 6.744294 6.777471 6.810593 6.843661 6.876675 6.909635 6.942542 6.975395 7.008195 7.040942 7.073637 7.106280 7.138870 7.171409 7.203896 7.236331 7.268716 7.301050 7.333333 7.365566 7.397749 7.429882 7.461965 7.493999 7.525984 7.557919 7.589806 7.621645 7.653435 7.685177 7.716871 7.748518 7.780117 7.811669 7.843174 7.874632 7.906043 7.937408 7.968727 8.000000 8.031227 8.062409 8.093545 8.124636 8.155682 8.186683 8.217640 8.248552 8.279420 8.310244 8.341024 8.371761 8.402454 8.433104 8.463710 8.494274 8.524795 8.555274 8.585710 8.616104 8.646455 8.676765 8.707034 8.737260 8.767446 8.797590 8.827694 8.857756 8.887778 8.917759 8.947700 8.977601 9.007461 9.037282 9.067063 9.096805 9.126507 9.156170 9.185794 9.215379 9.244926 9.274433 9.303902 9.333333 9.362726 9.392081 9.421398 9.450677 9.479918 9.509122 9.538289 9.567419 9.596511 9.625567 9.654586 9.683569 9.712515 9.741424 9.770298 9.799135 9.827937 9.856703 9.885433 9.914128 9.942787 9.971411 10.000000 10.028571 10.057143 10.085714 10.114286 10.142857 10.171429 10.200000 10.228571 10.257143 10.285714 10.314286 10.342857 10.371429 10.400000 10.428571 10.457143 10.485714 10.514286 10.542857 10.571429 10.600000 10.628571 10.657143 10.685714 10.714286 10.742857 10.771429 10.800000 10.828571 10.857143 10.885714 10.914286 10.942857 10.971429 11.000000 11.028571 11.057143 11.085714 11.114286 11.142857 11.171429 11.200000 11.228571 11.257143 11.285714 11.314286 11.342857 11.371429 11.400000 11.428571 11.457143 11.485714 11.514286 11.542857 11.571429 11.600000 11.628571 11.657143 11.685714 11.714286 11.742857 11.771429 11.800000 11.828571 11.857143 11.885714 11.914286 11.942857 11.971429 12.000000 12.028571 12.057143 12.085714 12.114286 12.142857 12.171429 12.200000 12.228571 12.257143 12.285714 12.314286 12.342857 12.371429 12.400000 12.428571 12.457143 12.485714 12.514286 12.542857 12.571429 12.600000 12.628571 12.657143 12.685714 12.714286 12.742857 12.771429 12.800000 12.828571 12.857143 12.885714 12.914286 12.942857 12.971429 13.000000 13.028571 13.057143 13.085714 13.114286 13.142857 13.171429 13.200000 13.228571 13.257143 13.285714 13.314286 13.342857 13.371429 13.400000 13.428571 13.457143 13.485714 13.514286 13.542857 13.571429 13.600000 13.628571 13.657143 13.685714 13.714286 13.742857 13.771429 13.800000 13.828571 13.857143 13.885714 13.914286 13.942857 13.971429 14.000000 14.028571 14.057143 14.085714 14.114286 14.142857 14.171429 14.200000 14.228571 14.257143 14.285714 14.314286 14.342857 14.371429 14.400000 14.428571 14.457143 14.485714 14.514286 14.542857 14.571429 14.600000 14.628571 14.657143 14.685714 14.714286 14.742857 14.771429 14.800000 14.828571 14.857143 14.885714 14.914286 14.942857 14.971429 15.000000 15.028571 15.057143 15.085714 15.114286 15.142857 15.171429 15.200000 15.228571 15.257143 15.285714 15.314286 15.342857 15.371429 15.400000 15.428571 15.457143 15.485714 15.514286 15.542857 15.571429 15.600000 15.628571 15.657143 15.685714 15.714286 15.742857 15.771429 15.800000 15.828571 15.857143 15.885714 15.914286 15.942857 15.971429 16.000000 16.028571 16.057143 16.085714 16.114286 16.142857 16.171429 16.200000 16.228571 16.257143 16.285714 16.314286 16.342857 16.371429 16.400000 16.428571 16.457143 16.485714 16.514286 16.542857 16.571429 16.600000 16.628571 16.657143 16.685714 16.714286 16.742857 16.771429 16.800000 16.828571 16.857143 16.885714 16.914286 16.942857 16.971429 17.000000 17.028571 17.057143 17.085714 17.114286 17.142857 17.171429 17.200000 17.228571 17.257143 17.285714 17.314286 17.342857 17.371429 17.400000 17.428571 17.457143 17.485714 17.514286 17.542857 17.571429 17.600000 17.628571 17.657143 17.685714 17.714286 17.742857 17.771429 17.800000 17.828571 17.857143 17.885714 17.914286 17.942857 17.971429 18.000000 18.028554 18.057073 18.085557 18.114007 18.142422 18.170803 18.199150 18.227463 18.255741 18.283986 18.312197 18.340375 18.368518 18.396629 18.424706 18.452750 18.480761 18.508740 18.536685 18.564598 18.592478 18.620326 18.648141 18.675924 18.703675 18.731394 18.759081 18.786737 18.814360 18.841952 18.869513 18.897042 18.924541 18.952007 18.979443 19.006848 19.034223 19.061566 19.088879 19.116161 19.143413 19.170635 19.197826 19.224987 19.252119 19.279220 19.306291 19.333333 19.360346 19.387328 19.414282 19.441206 19.468100 19.494966 19.521803 19.548610 19.575389 19.602139 19.628860 19.655553 19.682217 19.708853 19.735461 19.762040 19.788592 19.815115 19.841610 19.868078 19.894517 19.920929 19.947314 19.973671 20.000000 20.026302 20.052577 20.078825 20.105045 20.131239 20.157406 20.183546 20.209659 20.235745 20.261805 20.287838 20.313845 20.339826 20.365780 20.391709 20.417611 20.443487 20.469337 20.495161 20.520959 20.546732 20.572479 20.598200 20.623896 20.649567 20.675212 20.700832 20.726427 20.751997 20.777541 20.803061 20.828556 20.854026 20.879471 20.904892 20.930287 20.955659 20.981006 21.006328 21.031627 21.056901 21.082150 21.107376 21.132578 21.157755 21.182909 21.208039 21.233145 21.258228 21.283286 21.308322 21.333333 21.358322 21.383287 21.408228 21.433147 21.458042 21.482914 21.507763 21.532589 21.557392 21.582172 21.606930 21.631665 21.656377 21.681066 21.705733 21.730378 21.755000 21.779599 21.804177 21.828732 21.853265 21.877776 21.902264 21.926731 21.951176 21.975599 22.000000 22.024379 22.048737 22.073073 22.097387 22.121680 22.145952 22.170202 22.194430 22.218638 22.242824 22.266989 22.291132 22.315255 22.339357 22.363437 22.387497 22.411536 22.435554 22.459551 22.483528 22.507484 22.531419 22.555334 22.579229 22.603102 22.626956 22.650789 22.674602 22.698395 22.722167 22.745920 22.769652 22.793364 22.817056 22.840729 22.864381 22.888014 22.911627 22.935220 22.958794 22.982347 23.005882 23.029397 23.052892 23.076368 23.099824 23.123261 23.146679 23.170078 23.193457 23.216817 23.240159 23.263481 23.286784 23.310068 23.333333 23.356580 23.379807 23.403016 23.426206 23.449378 23.472530 23.495664 23.518780 23.541877 23.564956 23.588016 23.611058 23.634081 23.657087 23.680074 23.703042 23.725993 23.748925 23.771840 23.794736 23.817615 23.840475 23.863318 23.886143 23.908950 23.931739 23.954510 23.977264 24.000000 24.022718 24.045419 24.068103 24.090769 24.113417 24.136048 24.158662 24.181258 24.203837 24.226399 24.248944 24.271471 24.293981 24.316475 24.338951 24.361410 24.383852 24.406277 24.428686 24.451077 24.473452 24.495810 24.518151 24.540475 24.562783 24.585074 24.607349 24.629607 24.651848 24.674073 24.696282 24.718474 24.740650 24.762809 24.784952 24.807079 24.829189 24.851284 24.873362 24.895424 24.917470 24.939500 24.961514 24.983512 25.005494 25.027460 25.049410 25.071345 25.093263 25.115166 25.137053 25.158924 25.180780 25.202620 25.224444 25.246253 25.268046 25.289824 25.311586 25.333333 25.355065 25.376781 25.398482 25.420167 25.441837 25.463492 25.485132 25.506756 25.528365 25.549960 25.571539 25.593103 25.614652 25.636186 25.657705 25.679209 25.700698 25.722173 25.743632 25.765077 25.786507 25.807922 25.829322 25.850708 25.872079 25.893436 25.914778 25.936105 25.957418 25.978716 26.000000 26.021269 26.042524 26.063765 26.084991 26.106203 26.127401 26.148584 26.169753 26.190908 26.212048 26.233175 26.254287 26.275386 26.296470 26.317540 26.338596 26.359638 26.380666 26.401681 26.422681 26.443667 26.464640 26.485599 26.506544 26.527475 26.548393 26.569296 26.590186 26.611063 26.631926 26.652775 26.673610 26.694432 26.715241 26.736036 26.756817 26.777586 26.798340 26.819081 26.839809 26.860524 26.881225 26.901913 26.922588 26.943249 26.963897 26.984532 27.005154 27.025763 27.046359 27.066941 27.087510 27.108067 27.128610 27.149141 27.169658 27.190162 27.210654 27.231133 27.251598 27.272051 27.292491 27.312919 27.333333 27.353735 27.374124 27.394501 27.414864 27.435215 27.455554 27.475879 27.496193 27.516493 27.536781 27.557057 27.577320 27.597571 27.617809 27.638035 27.658248 27.678449 27.698638 27.718814 27.738978 27.759130 27.779269 27.799396 27.819511 27.839614 27.859705 27.879783 27.899850 27.919904 27.939946 27.959976 27.979994
