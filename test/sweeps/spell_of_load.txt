1 32 39 18 -15 -35 -31 -5 23 31 16 -9 -22 -18 -3 13 14 5 -7 -8 3 10 8 -5 -16 -13 3 21 24 9 -17 -32 -24 5 31 37 15 -20 -40 -32 2 31 39 19 -15 -36 -27 -3 23 27 13 -8 -19 -16 -1 12 11 0 -8 -6 6 13 5 -10 -20 -13 4 24 25 6 -21 -35 -21 9 36 36 10 -23 -43 -27 6 32 36 12 -21 -34 -24 2 23 26 8 -12 -18 -11 6 10 5 -6 -9 -1 13 13 1 -15 -23 -10 12 30 22 -2 -29 -36 -15 18 39 32 1 -33 -39 -20 15 38 30 2 -25 -31 -14 10 25 18 -1 -14 -13 -1 9 8 -2 -10 -6 8 17 10 -8 -22 -19 0 22 32 14 -16 -36 -31 -1 31 40 21 -16 -39 -32 0 28 34 18 -10 -30 -23 -2 19 21 8 -7 -14 -6 7 7 2 -9 -10 3 16 17 1 -18 -29 -13 14 35 25 -1 -31 -38 -16 19 41 31 0 -30 -37 -17 17 33 28 0 -24 -26 -8 13 19 10 -4 -12 -8 5 8 2 -11 -15 0 15 22 8 -15 -28 -21 6 29 33 8 -24 -39 -25 7 38 36 10 -23 -38 -23 10 31 29 4 -19 -24 -12 6 16 11 -2 -10 -4 4 10 0 -11 -12 -3 15 23 11 -11 -28 -24 2 30 36 15 -19 -39 -28 5 35 36 16 -19 -37 -26 5 29 29 8 -15 -22 -12 5 14 9 -3 -7 -4 7 9 0 -12 -15 -3 16 24 13 -11 -32 -26 1 30 38 16 -20 -41 -29 2 33 38 13 -17 -35 -24 4 27 25 6 -15 -20 -9 7 12 5 -4 -7 0 12 8 -3 -16 -17 -1 20 28 12 -16 -37 -26 3 34 38 13 -23 -40 -27 7 35 34 11 -22 -36 -18 7 26 21 1 -15 -17 -5 9 10 2 -8 -7 5 14 7 -10 -21 -16 5 25 27 6 -24 -37 -20 13 38 34 2 -31 -39 -19 16 36 28 -1 -28 -31 -12 15 26 13 -5 -17 -10 4 8 4 -4 -9 0 10 15 3 -16 -24 -11 14 30 22 -4 -33 -36 -8 23 42 24 -11 -37 -34 -4 27 35 16 -14 -30 -21 2 21 22 5 -10 -14 -2 10 7 -4 -10 -7 8 17 9 -8 -24 -22 3 27 33 11 -20 -37 -25 9 36 35 7 -27 -39 -18 14 34 27 0 -25 -27 -8 12 19 10 -6 -10 -4 8 8 -4 -10 -10 3 19 18 -3 -24 -27 -7 22 37 23 -13 -37 -34 -7 30 41 18 -17 -39 -28 2 29 29 9 -17 -25 -13 6 16 11 -4 -10 -3 6 6 -3 -12 -14 3 19 22 3 -21 -34 -16 15 35 28 -3 -33 -39 -12 22 41 24 -10 -33 -32 -6 24 29 11 -13 -24 -15 3 16 9 -2 -10 -2 6 9 -1 -15 -17 0 20 25 7 -20 -33 -21 12 35 32 1 -32 -42 -16 20 39 26 -8 -32 -31 -5 21 30 13 -11 -21 -14 4 13 8 -5 -10 0 11 10 -2 -17 -15 2 21 27 10 -21 -37 -18 13 37 32 -1 -32 -39 -15 21 38 26 -8 -30 -30 -4 21 25 9 -10 -17 -10 7 11 4 -7 -8 5 14 9 -7 -21 -17 3 25 27 5 -26 -38 -16 17 38 31 -4 -34 -36 -8 24 38 20 -12 -31 -25 1 22 21 3 -15 -16 -3 8 8 -5 -10 -3 8 15 4 -13 -24 -14 12 31 26 -3 -31 -35 -8 27 42 20 -15 -39 -31 2 31 34 10 -20 -31 -16 9 20 14 -4 -15 -10 3 8 4 -8 -10 3 15 15 -3 -22 -26 -4 24 36 15 -16 -39 -30 6 34 37 10 -26 -37 -17 14 35 25 -4 -27 -26 -1 17 18 4 -9 -11 1 8 4 -7 -13 -3 13 22 9 -15 -30 -17 12 34 28 -1 -31 -38 -11 24 41 24 -15 -37 -31 -1 27 32 9 -17 -27 -14 8 18 8 -5 -9 -2 8 6 -4 -13 -9 8 22 17 -6 -29 -26 -3 28 37 15 -23 -40 -22 13 36 33 3 -32 -34 -13 21 30 17 -9 -26 -17 4 13 10 -4 -7 -3 7 9 -2 -16 -13 5 22 21 1 -26 -33 -9 23 39 21 -14 -39 -31 2 33 37 9 -23 -37 -16 15 30 19 -4 -21 -16 3 10 7 -2 -9 -2 8 12 -4 -18 -19 3 23 27 6 -24 -36 -16 19 40 25 -10 -38 -34 -3 31 38 13 -21 -34 -18 11 26 20 -3 -19 -14 0 10 7 -7 -9 2 12 12 -5 -20 -21 1 26 30 8 -25 -37 -17 17 41 28 -10 -36 -36 -2 29 34 12 -21 -31 -18 10 24 16 -5 -15 -10 3 9 5 -8 -8 5 15 10 -7 -24 -20 5 27 29 2 -27 -37 -13 23 41 24 -12 -39 -34 2 30 34 7 -22 -32 -14 12 22 10 -5 -13 -5 5 7 -3 -11 -6 10 17 9 -12 -28 -17 10 31 28 -4 -32 -35 -7 29 40 15 -19 -39 -23 8 35 28 -1 -27 -25 -5 16 18 3 -10 -10 2 8 5 -10 -12 1 15 20 3 -22 -29 -8 20 36 20 -14 -41 -31 5 36 36 5 -30 -35 -13 21 32 18 -12 -25 -16 7 17 10 -3 -10 -4 6 8 -6 -15 -8 9 23 16 -8 -28 -24 3 31 34 5 -29 -38 -15 22 41 24 -13 -35 -27 4 27 24 2 -18 -22 -5 12 14 1 -7 -5 5 11 1 -13 -15 0 21 25 4 -26 -31 -13 21 38 21 -16 -40 -29 6 37 33 4 -30 -33 -11 19 28 11 -12 -22 -10 8 12 3 -7 -7 5 12 5 -13 -20 -7 18 27 14 -15 -34 -24 10 36 31 -3 -37 -36 -7 28 38 15 -20 -34 -19 12 25 16 -3 -17 -10 3 11 5 -6 -7 6 14 6 -8 -22 -12 11 29 22 -8 -35 -30 1 32 38 6 -29 -39 -15 23 38 21 -13 -32 -22 4 24 18 1 -14 -12 3 8 3 -6 -7 6 15 11 -9 -26 -18 11 30 27 -3 -34 -33 -2 31 39 12 -27 -41 -20 17 37 22 -11 -29 -21 2 21 16 -4 -11 -9 2 10 1 -8 -7 7 20 11 -10 -27 -20 9 33 26 -4 -33 -36 -4 33 38 12 -25 -39 -18 18 35 21 -11 -27 -20 5 21 15 -5 -11 -5 5 6 -2 -13 -7 10 22 8 -12 -30 -19 13 35 24 -7 -37 -35 -1 32 39 9 -29 -38 -15 19 32 17 -10 -25 -14 6 18 8 -6 -9 -1 11 5 -9 -14 -5 16 25 7 -20 -30 -15 19 37 22 -15 -39 -29 10 37 34 -2 -33 -34 -7 24 29 9 -16 -23 -7 10 14 3 -7 -5 7 9 0 -16 -14 1 22 22 0 -27 -31 -5 28 38 11 -26 -42 -19 20 41 25 -12 -35 -27 3 27 25 -1 -18 -17 1 14 9 -4 -7 1 13 6 -9 -20 -12 14 29 17 -11 -33 -25 11 38 31 -4 -36 -35 -2 33 36 8 -26 -32 -12 18 27 12 -10 -18 -7 7 8 0 -9 -1 9 11 -3 -18 -18 0 24 29 5 -27 -34 -9 27 40 17 -21 -43 -23 16 38 25 -10 -33 -23 5 23 19 -1 -16 -11 2 11 3 -9 -4 8 14 7 -14 -24 -10 17 34 17 -15 -38 -26 16 40 28 -8 -39 -32 1 34 32 4 -26 -29 -5 17 21 2 -13 -12 3 9 1 -12 -7 5 16 13 -8 -24 -19 9 34 25 -8 -37 -33 1 34 35 4 -32 -37 -8 26 35 14 -18 -27 -11 13 21 4 -8 -11 1 8 1 -11 -11 6 18 17 -5 -27 -23 6 32 32 0 -32 -37 -5 31 40 11 -27 -36 -17 20 33 15 -12 -26 -13 8 17 7 -7 -9 3 9 2 -13 -14 3 20 21 -3 -27 -27 0 31 34 5 -29 -38 -11 31 40 14 -23 -37 -16 17 32 17 -10 -23 -10 9 16 5 -7 -6 4 10 -1 -13 -15 4 23 21 -2 -30 -30 0 33 35 3 -33 -38 -10 28 38 14 -23 -36 -17 19 29 12 -12 -22 -9 8 11 2 -9 -5 9 10 -4 -20 -16 5 26 22 -5 -31 -29 4 35 33 1 -33 -38 -6 30 36 9 -26 -32 -8 19 26 8 -12 -17 -5 8 8 -4 -8 1 14 10 -7 -21 -12 12 30 22 -13 -37 -25 10 38 30 -8 -37 -34 3 35 32 1 -26 -29 -3 21 21 1 -14 -10 4 9 0 -7 -6 7 17 6 -16 -25 -7 22 31 11 -22 -39 -17 22 41 22 -19 -40 -22 13 37 23 -12 -29 -20 7 23 14 -5 -14 -5 9 5 -5 -11 1 16 16 -3 -23 -23 3 31 30 -2 -34 -34 -2 34 38 6 -31 -38 -9 26 33 10 -20 -27 -8 14 18 4 -10 -9 4 6 0 -10 -8 10 21 11 -17 -30 -13 18 37 18 -20 -41 -20 17 41 25 -15 -37 -25 11 33 23 -8 -25 -16 5 16 7 -7 -8 1 11 4 -13 -14 2 23 20 -4 -30 -23 4 34 30 -5 -36 -36 2 36 36 3 -31 -32 -5 27 29 3 -20 -19 -1 14 12 -2 -7 -1 10 3 -10 -15 -5 18 25 5 -23 -31 -7 28 38 11 -29 -39 -14 27 38 14 -24 -34 -12 19 29 9 -15 -20 -5 11 10 -2 -8 2 11 8 -8 -19 -9 14 30 13 -19 -36 -15 22 39 21 -21 -43 -21 17 39 21 -15 -35 -19 12 29 15 -9 -18 -6 9 9 -3 -9 0 12 10 -8 -22 -13 13 29 18 -15 -37 -21 16 40 24 -14 -40 -26 12 39 22 -12 -34 -22 7 24 14 -7 -15 -6 7 7 -3 -8 0 16 12 -6 -26 -16 11 33 22 -13 -37 -25 13 42 26 -13 -41 -28 10 37 24 -8 -32 -21 6 23 14 -9 -13 -2 8 6 -6 -10 1 17 15 -10 -28 -18 14 34 20 -16 -38 -23 17 41 26 -15 -40 -27 12 36 22 -11 -28 -16 10 18 6 -9 -10 2 9 1 -10 -10 6 20 16 -13 -29 -15 19 36 19 -18 -41 -21 19 41 20 -19 -38 -19 18 33 17 -14 -26 -11 11 16 3 -8 -6 4 6 -3 -16 -7 14 24 9 -19 -32 -10 23 38 12 -27 -39 -13 26 41 13 -26 -37 -12 22 29 9 -18 -21 -4 14 11 -2 -9 1 10 6 -11 -18 -2 19 24 2 -29 -31 0 35 36 -1 -36 -36 -1 33 35 0 -32 -30 1 26 24 -2 -20 -16 4 13 3 -8 -5 7 10 -3 -18 -16 8 27 19 -11 -37 -24 15 39 24 -17 -42 -26 16 39 23 -15 -34 -19 13 28 10 -11 -19 -4 9 7 -3 -8 2 14 5 -13 -22 -8 22 29 6 -29 -34 -5 31 39 4 -32 -38 -6 30 35 3 -29 -28 -1 23 21 0 -16 -13 5 8 -3 -9 -3 12 16 -5 -23 -17 11 32 22 -14 -38 -24 17 42 24 -19 -41 -22 17 38 19 -15 -33 -13 15 22 6 -11 -12 2 9 0 -9 -5 9 18 3 -21 -25 -1 28 31 0 -35 -34 0 37 34 -3 -36 -33 0 32 27 -5 -28 -20 6 20 9 -8 -10 0 9 1 -11 -10 7 20 10 -15 -29 -11 23 34 12 -29 -38 -11 28 41 8 -30 -37 -8 28 29 3 -24 -20 0 18 11 -4 -9 0 8 3 -12 -13 6 20 15 -12 -32 -18 16 37 20 -22 -42 -19 25 40 15 -23 -38 -13 20 29 8 -18 -20 -1 15 11 -3 -8 2 10 2 -12 -16 3 24 20 -10 -33 -23 13 38 27 -19 -39 -24 20 40 20 -20 -37 -16 18 27 9 -16 -21 -4 13 7 -6 -8 4 12 2 -14 -18 4 25 23 -10 -35 -25 16 42 27 -17 -43 -23 20 39 21 -17 -36 -14 17 26 7 -15 -16 2 10 3 -6 -5 7 12 -1 -21 -20 6 28 22 -12 -37 -23 16 42 24 -20 -40 -20 21 39 16 -21 -31 -11 18 24 5 -14 -10 3 11 1 -9 -3 13 13 -3 -23 -16 12 33 20 -18 -38 -21 20 43 20 -24 -40 -12 24 38 9 -23 -29 -3 21 18 0 -13 -5 5 7 -5 -10 1 19 13 -10 -29 -14 18 35 13 -24 -39 -11 28 41 8 -32 -37 -4 30 30 0 -27 -21 1 18 10 -6 -12 1 6 -1 -11 -8 9 22 7 -20 -29 -4 28 36 4 -33 -35 2 38 32 -4 -37 -30 6 33 21 -10 -27 -13 9 17 3 -10 -6 7 4 -9 -15 -2 19 22 -4 -27 -25 8 36 26 -14 -40 -25 18 41 21 -19 -39 -17 21 30 7 -20 -21 0 16 9 -5 -9 5 10 -1 -15 -12 9 27 13 -17 -33 -13 26 39 11 -32 -40 -5 32 35 4 -32 -30 3 30 21 -7 -21 -9 6 11 -1 -8 1 11 5 -12 -20 -3 24 25 -3 -32 -28 8 37 27 -13 -40 -25 17 41 20 -19 -35 -12 20 26 6 -16 -15 3 13 1 -9 -3 10 12 -6 -22 -12 17 29 12 -24 -36 -9 31 38 4 -35 -35 1 35 32 -5 -33 -23 9 25 13 -12 -14 -2 9 4 -8 -5 10 17 -1 -23 -22 7 31 22 -14 -39 -21 20 42 18 -24 -38 -13 28 35 6 -25 -27 0 22 16 -3 -13 -3 8 4 -10 -7 8 18 6 -19 -27 0 27 31 -5 -37 -30 10 42 26 -16 -40 -22 20 35 14 -20 -26 -5 16 17 -1 -11 -4 7 4 -9 -11 7 21 8 -19 -31 -6 27 32 2 -35 -35 2 38 32 -10 -38 -24 13 32 15 -16 -25 -7 14 14 -1 -9 -2 8 3 -12 -13 8 23 12 -16 -33 -12 24 35 6 -33 -37 0 37 33 -5 -38 -27 13 32 17 -11 -24 -5 12 11 -4 -8 2 10 1 -14 -13 8 25 14 -17 -34 -10 26 39 6 -33 -38 0 35 32 -6 -37 -22 13 31 14 -14 -22 -3 10 8 -6 -7 7 11 -1 -17 -15 9 28 13 -22 -34 -9 28 38 4 -36 -36 3 37 31 -9 -34 -20 13 27 11 -13 -16 0 9 3 -7 -4 11 12 -5 -23 -13 16 32 9 -25 -36 -3 35 35 -2 -40 -31 9 37 24 -14 -31 -13 17 24 2 -16 -14 3 10 -1 -9 0 15 13 -12 -24 -7 22 31 2 -32 -33 4 40 30 -13 -40 -23 19 39 13 -20 -31 -4 21 17 -1 -13 -4 5 3 -8 -8 8 19 6 -20 -26 0 31 30 -10 -39 -24 18 42 19 -22 -40 -10 29 33 2 -27 -22 2 21 9 -9 -9 3 7 -2 -14 -4 15 21 -4 -30 -20 14 36 17 -26 -40 -11 32 38 2 -35 -33 5 35 23 -10 -27 -12 11 16 1 -10 -3 9 3 -12 -14 5 25 12 -18 -31 -7 31 35 1 -38 -34 8 38 25 -17 -37 -17 18 31 6 -20 -20 2 16 7 -7 -6 5 10 -5 -19 -4 20 24 -3 -32 -24 13 40 22 -22 -42 -13 27 40 5 -31 -31 2 28 20 -10 -21 -8 9 9 -4 -8 6 10 -1 -18 -13 12 29 12 -23 -35 -6 34 37 -4 -39 -31 14 41 22 -17 -34 -12 23 23 0 -17 -11 6 9 -3 -9 3 14 8 -15 -20 1 28 24 -12 -36 -19 21 41 13 -30 -39 -3 34 32 -5 -33 -22 13 27 8 -12 -12 4 10 -1 -9 -1 15 10 -13 -26 -9 25 31 0 -35 -30 9 41 25 -18 -42 -16 26 38 6 -26 -26 3 24 13 -8 -13 0 9 -1 -8 -3 14 16 -7 -28 -16 19 36 8 -30 -35 2 39 33 -11 -41 -23 18 36 10 -23 -25 0 19 12 -5 -12 1 8 -1 -11 -4 14 20 -4 -30 -19 17 36 15 -27 -40 -5 35 36 -3 -38 -28 12 35 16 -17 -24 -5 18 11 -5 -9 3 9 -4 -14 -5 15 20 -1 -30 -23 15 39 20 -23 -41 -11 32 37 0 -36 -29 10 32 16 -14 -24 -3 14 9 -4 -7 6 11 -5 -19 -7 18 25 -2 -31 -25 11 41 20 -25 -42 -10 35 34 -1 -33 -27 10 29 14 -14 -21 -3 11 6 -4 -3 8 11 -7 -20 -6 22 25 -4 -33 -26 14 40 18 -26 -40 -7 34 34 -3 -34 -23 12 27 9 -14 -15 3 12 2 -9 -2 11 8 -12 -21 -2 26 24 -8 -35 -22 23 42 12 -30 -38 -1 34 30 -8 -34 -16 16 24 3 -15 -10 6 8 -5 -9 4 15 6 -17 -23 4 32 23 -17 -40 -16 28 40 5 -38 -35 8 37 22 -19 -33 -7 18 21 -3 -15 -5 10 3 -10 -7 12 20 -2 -27 -22 15 38 15 -29 -42 -5 40 35 -8 -44 -27 21 39 12 -26 -27 1 22 12 -10 -10 3 8 -5 -14 -1 21 17 -13 -33 -14 30 40 2 -43 -35 14 46 24 -24 -46 -11 31 34 -3 -31 -17 11 20 2 -11 -3 9 4 -13 -12 11 28 8 -29 -34 6 43 31 -22 -49 -21 34 47 5 -41 -38 10 40 22 -18 -25 -5 17 9 -8 -8 7 10 -10 -22 -5 27 25 -12 -43 -24 29 48 10 -42 -47 5 48 31 -18 -47 -15 28 33 1 -28 -16 10 15 -3 -10 4 17 0 -21 -18 17 38 12 -35 -45 4 51 38 -22 -57 -23 38 51 5 -42 -36 11 37 15 -18 -23 0 15 1 -12 0 17 8 -18 -30 0 37 30 -19 -53 -23 38 56 5 -52 -47 14 56 28 -28 -46 -9 33 27 -7 -23 -8 14 6 -12 -5 20 19 -9 -35 -17 33 45 1 -52 -43 19 63 31 -37 -60 -10 48 45 -10 -47 -24 22 33 3 -22 -8 12 8 -13 -11 15 27 1 -37 -31 22 55 20 -42 -59 -1 60 47 -21 -63 -29 35 54 7 -43 -31 12 32 10 -16 -11 10 8 -15 -15 11 34 9 -37 -43 10 58 37 -31 -68 -19 53 62 -5 -61 -43 26 57 18 -35 -39 4 29 14 -15 -11 13 11 -16 -25 9 40 20 -34 -52 -1 59 51 -22 -71 -33 48 69 7 -59 -50 18 57 26 -30 -40 -1 27 10 -13 -9 15 8 -19 -28 7 46 27 -34 -61 -10 60 60 -17 -76 -44 42 71 15 -55 -56 10 55 28 -25 -37 -2 24 8 -15 -4 21 10 -25 -36 6 51 35 -35 -67 -14 62 67 -15 -78 -47 43 77 18 -56 -57 10 52 26 -23 -32 0 22 2 -16 0 27 12 -30 -41 9 59 35 -40 -73 -13 70 69 -16 -82 -47 44 77 15 -57 -52 14 53 21 -26 -29 6 17 -5 -18 8 34 9 -43 -45 17 69 34 -52 -79 -8 78 68 -27 -88 -39 51 75 5 -64 -46 20 48 12 -28 -17 15 13 -17 -17 20 41 1 -54 -45 31 77 28 -66 -81 7 90 62 -41 -91 -27 64 69 -9 -65 -32 28 42 0 -27 -4 17 2 -28 -13 35 44 -12 -67 -36 51 83 8 -82 -75 31 97 41 -63 -87 -4 76 55 -28 -61 -15 36 30 -11 -21 9 18 -15 -38 2 54 36 -39 -79 -16 78 79 -23 -100 -52 63 100 13 -85 -71 25 81 33 -47 -51 4 37 10 -20 -5 23 7 -35 -34 23 67 18 -68 -76 20 99 56 -65 -108 -16 93 83 -27 -97 -41 56 72 -1 -54 -30 23 27 -9 -17 14 30 -14 -52 -18 59 69 -17 -95 -51 65 106 12 -102 -86 36 108 46 -68 -88 0 73 46 -30 -49 -1 29 4 -22 0 40 14 -48 -54 20 87 43 -69 -103 0 109 84 -49 -120 -40 86 97 -10 -94 -53 43 68 5 -46 -23 22 15 -21 -16 34 43 -22 -75 -28 73 89 -15 -111 -68 69 122 21 -105 -98 33 116 50 -69 -85 1 67 37 -30 -33 11 22 -17 -29 17 58 13 -71 -71 34 108 44 -90 -116 8 125 84 -63 -129 -32 98 93 -23 -93 -37 49 53 -8 -35 2 25 -8 -42 -4 61 47 -50 -98 -14 105 94 -45 -135 -54 101 126 -7 -126 -83 59 112 22 -79 -63 24 56 6 -33 -5 28 1 -48 -25 55 75 -19 -108 -59 82 128 7 -133 -100 61 144 46 -107 -116 19 110 55 -57 -78 3 53 17 -28 -9 34 12 -52 -47 45 96 16 -104 -98 49 145 53 -114 -139 15 147 90 -74 -132 -19 102 79 -34 -76 -13 45 18 -27 -8 41 22 -54 -67 27 108 46 -95 -125 16 151 92 -90 -158 -23 136 119 -50 -138 -46 87 92 -16 -74 -21 39 18 -30 -11 48 34 -54 -86 12 119 72 -85 -145 -13 149 120 -65 -168 -51 124 132 -25 -132 -62 71 87 -5 -64 -22 35 11 -33 -9 54 43 -55 -98 0 122 90 -73 -155 -32 139 135 -49 -165 -66 110 133 -9 -119 -66 57 81 0 -55 -15 35 2 -42 -10 64 51 -56 -110 -6 125 101 -70 -160 -43 135 139 -38 -163 -71 101 130 -5 -112 -60 50 69 -3 -45 -4 31 -8 -51 -3 75 54 -63 -117 -5 134 102 -73 -163 -38 138 135 -42 -157 -65 99 121 -11 -105 -50 52 57 -13 -35 13 30 -24 -59 7 91 55 -80 -122 6 144 96 -87 -164 -24 148 123 -55 -154 -47 105 105 -25 -97 -31 50 39 -23 -23 29 26 -43 -63 24 104 41 -101 -121 28 156 79 -111 -157 1 155 104 -79 -143 -22 109 83 -40 -82 -8 51 18 -33 -6 43 13 -65 -60 51 114 16 -124 -108 63 160 46 -136 -140 39 159 69 -103 -122 11 109 52 -54 -62 12 39 -8 -31 21 54 -12 -87 -42 84 112 -20 -148 -79 106 155 -2 -157 -105 81 152 22 -119 -91 45 99 16 -62 -34 30 20 -32 -17 50 50 -45 -98 -8 120 92 -72 -154 -29 143 128 -57 -164 -53 122 124 -30 -124 -47 71 71 -19 -52 -2 33 -9 -43 13 73 22 -86 -90 47 142 46 -125 -135 40 167 73 -117 -145 16 142 73 -78 -104 7 79 32 -41 -26 27 13 -43 -30 56 78 -27 -118 -48 105 130 -29 -162 -81 112 157 -7 -153 -89 83 129 5 -103 -59 48 60 -10 -36 10 31 -24 -60 10 92 45 -90 -118 24 150 78 -108 -155 10 160 95 -90 -144 -9 121 78 -55 -88 0 59 17 -34 -5 39 1 -65 -37 69 97 -25 -135 -65 109 145 -20 -164 -89 105 153 -1 -142 -85 72 112 3 -85 -39 42 34 -24 -17 36 30 -50 -71 24 114 45 -106 -125 36 161 70 -120 -149 23 158 81 -96 -129 9 109 50 -57 -60 16 39 -14 -27 26 50 -23 -92 -24 102 100 -55 -150 -42 136 134 -54 -168 -57 126 130 -36 -133 -50 83 78 -25 -62 -4 35 -5 -35 16 65 8 -88 -68 69 130 6 -144 -101 87 163 16 -152 -110 71 147 23 -115 -83 48 85 4 -55 -15 32 1 -42 1 70 38 -77 -99 29 139 57 -116 -142 34 165 74 -116 -142 21 142 65 -86 -100 18 78 21 -43 -18 30 4 -47 -13 70 62 -58 -119 -8 134 99 -83 -160 -17 154 114 -78 -156 -21 124 91 -55 -102 -5 68 30 -35 -17 33 6 -54 -29 66 84 -36 -129 -42 122 127 -50 -166 -55 133 137 -43 -154 -53 105 100 -33 -95 -20 57 29 -32 -12 37 9 -60 -46 62 99 -17 -132 -66 108 144 -23 -166 -80 114 149 -19 -146 -69 88 104 -17 -85 -24 47 23 -29 -7 45 10 -70 -57 60 111 -4 -137 -85 98 153 -6 -161 -94 100 151 -4 -139 -75 74 98 -9 -74 -19 40 13 -31 0 53 12 -76 -64 61 122 3 -140 -92 94 159 2 -158 -99 93 147 0 -130 -70 67 89 -12 -64 -11 36 1 -36 11 63 10 -88 -69 71 130 -1 -149 -93 100 158 -1 -159 -94 95 140 -4 -122 -61 67 75 -16 -53 4 30 -17 -40 26 73 2 -103 -66 84 131 -12 -156 -85 111 154 -17 -159 -79 104 129 -18 -117 -42 66 58 -25 -39 16 21 -35 -38 45 83 -15 -116 -55 105 128 -35 -164 -63 127 142 -41 -156 -52 111 106 -38 -104 -19 65 35 -33 -20 31 8 -53 -32 67 83 -42 -130 -34 131 118 -68 -166 -30 147 116 -71 -151 -20 120 80 -57 -87 3 60 11 -34 3 38 -13 -70 -13 93 72 -73 -132 6 151 87 -108 -156 15 163 79 -105 -129 20 122 44 -71 -61 28 41 -14 -23 31 34 -46 -75 24 114 40 -112 -119 54 162 39 -145 -124 68 159 26 -129 -93 62 105 -1 -75 -27 39 14 -29 0 53 15 -78 -61 70 119 -12 -145 -78 113 148 -29 -164 -69 119 132 -35 -132 -40 87 70 -35 -58 8 33 -18 -30 35 59 -29 -101 -21 116 93 -75 -152 -10 157 102 -95 -158 5 147 77 -87 -108 19 90 24 -52 -24 31 6 -42 -4 71 36 -80 -95 45 141 33 -138 -120 76 165 23 -148 -105 81 137 2 -113 -56 62 63 -19 -40 14 25 -34 -40 45 82 -17 -118 -47 114 122 -55 -164 -38 145 124 -70 -153 -20 127 82 -65 -96 9 69 14 -38 -4 32 -13 -59 3 90 48 -89 -113 39 155 46 -139 -126 65 167 27 -140 -101 72 121 1 -94 -38 50 38 -26 -19 33 12 -59 -42 66 97 -31 -135 -43 128 125 -68 -167 -29 150 110 -80 -142 -3 116 59 -66 -69 22 45 -11 -25 29 35 -45 -75 25 116 34 -121 -109 71 162 18 -155 -107 95 152 -6 -139 -67 83 90 -25 -74 -5 43 -2 -30 21 54 -18 -91 -22 106 88 -76 -147 1 156 91 -113 -150 24 156 59 -107 -104 39 97 9 -62 -21 34 6 -35 5 64 9 -89 -65 79 124 -22 -154 -61 128 139 -54 -165 -39 134 103 -64 -118 -2 90 34 -48 -32 28 10 -40 -7 70 39 -78 -96 48 141 28 -142 -110 88 161 3 -158 -85 100 128 -23 -116 -31 73 47 -34 -30 26 14 -44 -20 67 64 -60 -116 10 143 69 -119 -142 45 168 49 -137 -115 63 135 10 -103 -50 55 49 -24 -28 26 16 -51 -35 63 83 -41 -129 -21 139 103 -91 -159 8 163 77 -112 -131 34 129 30 -87 -57 40 46 -21 -22 32 19 -55 -48 59 100 -24 -137 -46 128 123 -71 -167 -18 151 97 -92 -135 13 120 41 -75 -53 33 39 -20 -18 39 22 -63 -61 59 113 -14 -139 -63 123 136 -56 -168 -36 144 109 -78 -135 2 111 43 -65 -48 29 28 -26 -13 48 25 -69 -69 59 123 -6 -146 -72 120 141 -47 -168 -41 137 108 -70 -126 2 103 37 -57 -38 30 16 -34 -3 60 26 -83 -76 65 129 -9 -153 -74 123 143 -50 -164 -36 137 98 -73 -117 6 89 25 -53 -25 32 1 -42 6 74 18 -94 -74 80 133 -19 -157 -64 133 136 -62 -161 -24 136 85 -76 -102 19 79 10 -45 -6 32 -16 -47 23 85 8 -112 -70 99 131 -41 -163 -43 144 121 -79 -153 -2 135 62 -83 -82 30 66 -5 -36 15 27 -37 -49 44 93 -14 -127 -49 121 120 -71 -165 -14 158 94 -102 -137 27 130 33 -89 -57 44 44 -22 -22 32 14 -62 -42 72 91 -47 -135 -17 147 97 -104 -154 25 163 53 -125 -106 57 115 1 -85 -25 47 19 -30 2 44 -9 -80 -18 101 75 -87 -134 28 162 53 -140 -127 74 156 5 -138 -67 84 88 -31 -70 3 41 -11 -27 33 43 -45 -85 21 123 37 -128 -109 84 160 -6 -164 -75 120 126 -49 -131 -15 99 47 -54 -41 28 18 -31 -5 60 24 -82 -73 71 129 -21 -156 -58 136 127 -74 -162 -9 146 73 -94 -102 33 89 5 -57 -4 32 -15 -40 33 72 -20 -112 -30 120 95 -90 -152 20 168 64 -133 -122 65 139 6 -114 -47 69 53 -30 -31 25 13 -46 -17 74 54 -78 -107 41 150 25 -147 -104 103 155 -26 -157 -51 120 94 -61 -97 8 69 8 -40 7 31 -30 -54 35 95 -4 -123 -58 116 124 -65 -164 -15 159 91 -107 -132 39 128 22 -91 -46 50 38 -27 -13 36 1 -65 -21 90 70 -82 -126 31 159 44 -145 -116 89 155 -13 -148 -52 102 85 -48 -75 11 48 -8 -26 30 31 -53 -67 48 113 -6 -141 -62 127 128 -71 -165 -10 157 78 -107 -113 43 108 6 -75 -23 42 7 -31 16 54 -19 -91 -10 116 68 -104 -129 57 165 22 -158 -95 104 136 -36 -134 -23 95 50 -53 -41 26 17 -33 -2 61 17 -87 -61 85 119 -44 -157 -25 155 101 -108 -147 35 152 32 -116 -74 64 74 -23 -48 13 23 -32 -22 56 53 -67 -101 39 142 25 -148 -97 111 149 -40 -164 -34 131 86 -78 -97 25 77 3 -46 4 28 -29 -41 45 78 -31 -121 -15 138 83 -112 -142 52 169 26 -150 -91 96 116 -33 -105 -10 69 17 -38 -2 33 -20 -58 28 95 5 -124 -61 115 124 -67 -164 -5 161 78 -118 -122 54 125 4 -96 -31 55 27 -33 -3 38 -14 -69 6 104 38 -111 -98 86 151 -23 -166 -54 141 114 -83 -137 16 121 30 -80 -42 43 27 -29 -2 46 -8 -79 -16 104 67 -99 -125 54 162 18 -158 -89 117 134 -48 -140 -11 108 46 -64 -46 31 23 -29 -1 54 2 -85 -34 101 90 -82 -143 26 164 48 -148 -112 93 142 -24 -135 -31 94 53 -53 -43 28 15 -33 1 63 10 -94 -51 100 107 -69 -154 3 165 69 -133 -125 73 142 -9 -123 -38 82 50 -42 -35 27 9 -41 2 72 16 -100 -63 99 120 -59 -161 -8 163 80 -126 -129 65 139 2 -115 -39 72 43 -37 -24 29 -4 -50 8 84 17 -110 -69 102 127 -59 -164 -12 162 79 -121 -126 59 132 -2 -105 -32 64 31 -35 -11 33 -13 -59 15 97 17 -119 -71 109 129 -63 -165 -4 164 74 -123 -117 63 121 -9 -96 -20 58 16 -35 6 36 -31 -66 30 107 8 -131 -64 121 123 -78 -163 9 162 58 -128 -102 71 107 -20 -83 -6 50 0 -29 26 35 -48 -68 50 114 -15 -143 -47 139 112 -100 -156 34 160 32 -133 -78 82 85 -35 -68 11 36 -20 -20 44 29 -70 -63 72 114 -42 -151 -19 157 86 -125 -135 64 153 2 -130 -48 89 61 -47 -48 24 18 -35 -1 62 10 -91 -48 103 102 -77 -149 21 167 48 -147 -106 96 133 -36 -124 -11 90 30 -50 -19 32 -6 -39 26 72 -21 -110 -17 131 73 -118 -131 71 166 -3 -160 -59 122 99 -70 -103 23 77 0 -44 8 26 -34 -30 61 67 -63 -115 31 149 26 -153 -90 122 138 -62 -156 -4 134 50 -93 -66 48 52 -27 -23 30 0 -58 -7 91 42 -106 -94 87 144 -39 -167 -26 157 87 -112 -122 57 124 -5 -97 -20 58 16 -34 10 33 -36 -62 40 104 -13 -138 -38 140 102 -110 -148 51 163 15 -146 -65 98 84 -50 -72 21 43 -18 -18 41 13 -73 -38 90 87 -79 -135 38 164 26 -159 -86 121 130 -62 -134 9 111 26 -74 -28 38 8 -30 21 51 -34 -90 19 125 25 -140 -84 118 137 -71 -163 5 157 51 -120 -84 70 82 -29 -56 15 27 -29 -11 60 24 -85 -61 91 114 -61 -152 9 167 55 -148 -109 97 133 -38 -125 -6 89 25 -54 -13 33 -13 -38 38 68 -41 -107 15 139 41 -141 -99 113 144 -57 -161 -4 143 52 -103 -71 58 60 -28 -32 25 4 -48 2 83 23 -108 -70 104 121 -70 -159 16 170 48 -143 -96 94 113 -44 -100 7 70 1 -37 13 23 -42 -39 67 76 -65 -122 33 154 22 -157 -82 130 128 -74 -145 19 130 24 -92 -39 53 25 -31 1 38 -26 -67 30 103 -4 -135 -47 136 103 -108 -147 54 162 7 -145 -56 107 74 -59 -67 28 36 -26 -9 45 -1 -78 -15 106 56 -111 -109 86 151 -32 -168 -26 152 78 -111 -106 62 99 -20 -71 5 39 -16 -20 47 26 -74 -58 82 103 -67 -148 19 167 40 -154 -96 113 127 -58 -126 11 103 15 -64 -14 37 -11 -29 40 49 -59 -89 49 132 -10 -156 -44 150 101 -116 -139 61 145 -6 -126 -29 85 39 -49 -22 32 -9 -38 32 70 -32 -111 6 139 42 -143 -97 115 140 -64 -160 7 143 36 -110 -58 67 49 -37 -24 29 -5 -51 20 86 -6 -119 -32 133 83 -119 -133 78 161 -18 -161 -33 129 68 -86 -72 44 54 -26 -22 33 -4 -60 7 96 18 -118 -65 118 115 -92 -154 39 167 16 -149 -66 110 85 -65 -78 30 49 -19 -16 37 1 -68 -8 102 41 -116 -91 103 138 -64 -164 6 164 48 -135 -84 89 93 -47 -75 20 43 -20 -14 43 6 -77 -23 105 62 -111 -111 85 152 -39 -169 -19 157 67 -122 -92 74 90 -33 -66 17 33 -24 -9 52 9 -85 -31 107 76 -105 -124 75 158 -28 -167 -31 148 73 -109 -93 63 85 -28 -57 16 24 -31 -5 62 7 -94 -39 113 87 -106 -131 71 160 -19 -166 -35 142 75 -101 -87 56 74 -28 -43 21 15 -41 3 76 7 -106 -41 121 88 -109 -135 73 162 -20 -164 -32 137 67 -97 -78 55 61 -27 -31 27 3 -50 13 85 0 -118 -37 131 85 -119 -133 80 158 -29 -160 -20 133 55 -94 -62 52 45 -30 -12 33 -16 -56 26 95 -12 -130 -23 145 75 -132 -120 97 151 -47 -154 -3 129 36 -92 -43 55 26 -33 6 35 -35 -61 46 100 -35 -138 -1 156 54 -150 -101 117 131 -70 -139 23 118 11 -86 -20 51 3 -29 26 30 -56 -57 74 97 -66 -138 31 164 20 -163 -70 137 104 -93 -117 48 105 -14 -72 3 38 -17 -16 52 18 -83 -42 101 84 -99 -128 70 158 -25 -168 -28 149 68 -112 -86 72 78 -35 -53 23 19 -34 7 64 -8 -101 -12 129 51 -137 -99 112 141 -73 -159 23 152 20 -124 -44 83 45 -48 -24 31 -11 -37 37 67 -47 -105 34 141 1 -158 -53 150 97 -120 -127 75 133 -30 -111 1 80 11 -44 7 23 -40 -25 72 48 -90 -89 88 131 -59 -162 16 170 34 -152 -73 114 91 -71 -83 36 58 -21 -25 29 -4 -60 10 97 7 -127 -43 136 89 -124 -129 88 154 -41 -153 -3 129 31 -94 -37 56 21 -33 11 33 -41 -55 61 94 -55 -133 29 160 13 -164 -63 145 99 -107 -116 63 107 -26 -81 11 46 -15 -15 42 7 -77 -17 107 50 -120 -96 108 135 -75 -161 32 161 15 -139 -45 102 53 -63 -41 37 13 -31 24 47 -45 -82 48 121 -27 -151 -12 162 59 -149 -99 115 121 -71 -120 32 97 -7 -61 6 28 -28 -10 61 11 -95 -39 115 77 -112 -121 92 152 -49 -164 4 152 35 -121 -54 82 47 -49 -22 30 -10 -37 41 64 -54 -103 46 142 -18 -161 -27 161 71 -138 -104 101 117 -59 -103 27 75 -12 -40 20 12 -46 2 84 13 -116 -42 130 86 -124 -125 94 151 -53 -156 8 138 23 -103 -34 66 24 -36 5 28 -40 -42 68 71 -79 -111 67 146 -35 -168 -9 166 51 -141 -78 104 86 -65 -75 36 42 -26 -9 38 -18 -69 29 107 -14 -136 -19 155 60 -148 -102 120 125 -81 -131 40 117 -9 -83 1 47 -10 -20 41 10 -74 -23 106 53 -120 -92 113 131 -84 -158 43 158 -4 -142 -30 107 40 -71 -29 39 2 -28 35 39 -66 -67 78 104 -70 -141 43 167 -6 -167 -40 147 70 -114 -80 75 71 -44 -43 27 9 -35 21 59 -39 -96 33 134 -11 -156 -29 161 70 -143 -102 112 117 -70 -109 34 83 -15 -48 18 16 -42 6 74 -5 -109 -17 136 53 -141 -90 129 124 -97 -142 57 137 -20 -114 -3 77 9 -42 12 20 -44 -14 78 30 -109 -59 119 98 -111 -136 82 155 -44 -157 5 138 24 -104 -31 69 21 -38 9 22 -47 -35 75 61 -97 -97 92 135 -71 -158 34 165 6 -152 -39 125 54 -85 -49 52 24 -32 10 33 -45 -55 69 85 -73 -125 59 155 -29 -170 -11 162 46 -139 -69 103 74 -67 -55 40 25 -29 10 43 -42 -68 59 106 -52 -142 28 163 8 -168 -48 150 76 -119 -90 82 80 -48 -56 30 19 -32 16 52 -38 -86 46 120 -32 -151 1 164 37 -160 -71 136 94 -100 -96 65 80 -35 -50 26 13 -37 18 61 -37 -95 35 133 -14 -159 -20 163 57 -150 -87 123 102 -85 -99 50 76 -31 -40 25 6 -40 22 72 -34 -106 28 141 -4 -160 -34 161 69 -143 -96 110 103 -75 -93 43 67 -28 -30 27 -5 -47 29 82 -37 -121 24 149 3 -163 -40 161 72 -137 -95 105 98 -67 -83 39 54 -27 -18 32 -18 -56 39 90 -43 -127 29 155 1 -166 -37 160 69 -134 -88 102 88 -68 -71 38 38 -29 -2 37 -31 -61 54 97 -53 -131 37 158 -10 -169 -26 160 57 -136 -74 101 74 -67 -55 39 23 -30 14 41 -47 -65 68 97 -70 -134 53 158 -26 -169 -8 160 36 -135 -55 102 53 -65 -34 38 3 -28 34 36 -68 -59 89 92 -93 -127 80 154 -51 -164 17 157 10 -133 -30 99 31 -63 -15 35 -18 -19 56 27 -90 -45 114 78 -120 -112 107 140 -81 -151 48 146 -19 -124 -2 90 5 -54 8 21 -36 -5 73 5 -109 -23 133 49 -144 -83 138 110 -116 -126 81 126 -49 -106 25 74 -16 -36 25 -1 -49 23 83 -28 -120 16 148 7 -163 -41 157 70 -141 -87 110 91 -76 -76 47 49 -31 -10 31 -28 -50 56 78 -69 -115 64 145 -45 -162 15 167 16 -153 -37 126 50 -90 -40 56 17 -32 18 25 -59 -32 91 57 -111 -86 115 121 -102 -142 78 152 -47 -145 18 119 2 -85 -1 46 -14 -16 44 -5 -80 6 115 7 -142 -36 154 65 -149 -91 129 105 -101 -108 69 89 -42 -58 28 21 -32 17 49 -45 -79 60 114 -57 -147 39 165 -11 -168 -16 156 40 -130 -49 93 43 -58 -19 35 -13 -24 53 28 -88 -47 113 76 -121 -107 117 132 -93 -145 64 139 -36 -122 16 87 -10 -48 17 13 -41 13 72 -24 -110 18 140 1 -163 -28 165 53 -153 -76 127 82 -92 -72 61 48 -39 -15 30 -25 -39 62 59 -87 -86 97 117 -91 -145 72 158 -46 -155 18 138 0 -105 -9 69 -1 -32 25 9 -61 5 97 -3 -129 -14 152 39 -158 -66 149 87 -129 -96 98 91 -67 -69 42 36 -28 4 35 -41 -53 73 80 -89 -111 89 140 -76 -156 50 161 -23 -147 3 121 8 -83 -6 47 -12 -16 42 -4 -81 7 115 2 -143 -23 159 48 -160 -72 143 87 -116 -89 85 74 -55 -47 37 8 -30 31 39 -66 -59 93 88 -105 -117 99 141 -82 -153 56 148 -33 -130 11 99 -2 -61 11 25 -32 5 64 -24 -100 28 132 -16 -157 -3 167 27 -161 -51 142 61 -114 -61 81 43 -53 -12 30 -25 -22 65 28 -100 -47 125 73 -133 -100 126 120 -110 -128 84 122 -56 -102 35 68 -24 -30 28 -10 -48 44 72 -66 -104 72 135 -65 -155 46 166 -24 -160 4 138 12 -106 -15 67 1 -34 25 8 -57 10 95 -10 -130 0 155 20 -163 -44 159 63 -140 -73 114 70 -84 -51 52 21 -33 18 24 -57 -29 94 45 -122 -70 131 96 -130 -115 117 124 -92 -119 67 102 -43 -70 29 31 -29 10 41 -45 -64 74 91 -85 -122 84 143 -71 -159 52 156 -28 -141 13 108 -5 -74 8 34 -25 1 53 -24 -87 39 122 -35 -148 25 167 -5 -168 -15 157 30 -131 -35 98 29 -62 -7 34 -23 -10 61 -1 -100 0 133 16 -152 -35 164 56 -155 -68 136 75 -109 -67 76 49 -50 -14 31 -23 -21 67 27 -102 -41 129 64 -141 -84 141 103 -126 -111 105 105 -77 -88 53 54 -37 -18 32 -26 -37 66 53 -96 -77 114 102 -116 -122 109 134 -91 -136 70 119 -46 -92 34 56 -28 -15 32 -26 -48 59 75 -82 -101 94 129 -89 -147 75 152 -56 -145 37 124 -21 -91 16 52 -21 -13 37 -24 -61 51 93 -68 -124 69 146 -63 -159 47 159 -28 -145 13 119 -3 -83 8 44 -20 -6 44 -26 -76 45 110 -54 -136 51 158 -37 -167 20 160 -5 -141 -4 110 7 -73 2 35 -23 -2 53 -25 -88 37 121 -40 -148 34 166 -21 -168 2 156 7 -133 -16 102 10 -63 7 25 -32 5 63 -25 -97 34 131 -36 -155 25 167 -10 -167 -5 152 15 -124 -17 89 10 -53 11 18 -39 8 74 -29 -109 36 139 -32 -161 19 171 -7 -163 -9 145 14 -115 -15 79 3 -41 18 7 -49 19 84 -34 -116 40 143 -37 -162 24 168 -11 -160 -3 139 10 -106 -7 68 -4 -29 29 -5 -58 30 91 -46 -120 50 148 -47 -163 35 165 -20 -152 7 131 -1 -95 5 56 -16 -14 37 -19 -64 47 96 -63 -125 69 147 -65 -159 55 157 -37 -143 25 116 -16 -80 17 39 -24 2 41 -38 -66 68 93 -85 -119 91 141 -88 -149 73 145 -57 -130 41 101 -31 -64 27 19 -31 24 44 -62 -64 91 85 -111 -106 117 122 -112 -129 99 125 -81 -108 60 81 -44 -40 32 -2 -28 46 36 -85 -47 117 63 -136 -82 143 93 -137 -99 121 93 -99 -78 72 51 -48 -13 29 -26 -16 69 14 -107 -19 137 29 -157 -40 163 50 -157 -57 136 56 -109 -42 77 19 -45 12 17 -49 6 86 -19 -117 25 147 -20 -165 11 170 -2 -158 -7 138 11 -107 -4 69 -8 -27 31 -10 -56 40 86 -64 -114 75 135 -76 -153 70 154 -57 -142 45 121 -32 -85 27 44 -27 0 33 -43 -46 80 67 -109 -85 125 101 -127 -113 124 112 -109 -104 88 82 -67 -49 43 12 -28 32 19 -74 -15 112 20 -142 -27 158 37 -164 -46 155 48 -135 -43 109 32 -73 -9 39 -19 -7 54 -18 -88 37 121 -45 -147 48 162 -41 -164 34 155 -26 -129 20 97 -19 -56 21 11 -33 30 52 -67 -71 100 93 -115 -107 123 117 -120 -117 105 110 -87 -86 66 56 -46 -16 28 -25 -18 69 14 -107 -14 140 20 -157 -27 166 34 -160 -37 141 32 -114 -24 79 6 -41 20 7 -49 26 81 -49 -112 66 133 -74 -150 72 153 -63 -145 54 123 -44 -94 35 53 -30 -7 30 -36 -34 81 45 -114 -56 137 67 -151 -75 150 77 -136 -72 115 57 -88 -35 58 5 -28 34 0 -69 21 104 -35 -135 41 156 -40 -164 38 160 -32 -145 24 114 -23 -78 23 34 -28 13 38 -54 -54 91 64 -117 -81 135 88 -140 -94 135 91 -118 -77 96 54 -69 -23 39 -13 -14 50 -6 -91 24 123 -31 -150 34 163 -34 -163 30 154 -23 -128 21 94 -22 -53 25 7 -33 36 44 -77 -59 110 70 -134 -81 143 88 -141 -87 130 77 -109 -59 83 33 -53 1 23 -38 4 73 -25 -107 42 138 -50 -156 52 162 -51 -155 45 136 -39 -105 33 63 -31 -20 31 -24 -32 69 38 -108 -45 136 53 -154 -57 157 57 -150 -55 132 43 -105 -23 68 0 -32 28 -6 -57 39 87 -64 -111 84 131 -91 -139 94 137 -88 -127 77 100 -61 -68 47 26 -31 16 18 -64 -8 105 3 -136 0 160 2 -170 2 167 0 -147 4 119 -7 -81 15 39 -26 8 39 -51 -55 89 69 -119 -78 136 87 -145 -87 142 80 -126 -65 103 42 -72 -15 39 -19 -6 53 -24 -88 50 115 -67 -135 80 146 -82 -146 80 133 -71 -110 62 74 -47 -33 33 -13 -20 57 10 -100 -1 133 -3 -158 7 168 -7 -165 9 149 -12 -122 13 87 -20 -42 28 -6 -34 50 44 -90 -53 126 60 -146 -64 156 63 -152 -58 137 44 -115 -26 79 4 -40 22 3 -49 37 72 -68 -96 95 111 -113 -119 120 117 -116 -105 106 84 -88 -56 62 19 -37 18 8 -59 15 95 -38 -123 55 144 -67 -154 71 151 -69 -136 64 108 -57 -72 44 27 -31 18 20 -64 -9 104 -1 -136 9 160 -15 -168 20 163 -23 -145 24 114 -26 -75 29 30 -29 17 30 -67 -33 108 32 -138 -34 161 32 -165 -26 160 19 -141 -7 112 -4 -70 15 26 -30 20 44 -64 -55 103 64 -133 -68 151 69 -156 -63 150 50 -131 -35 99 12 -63 10 22 -33 21 57 -60 -75 95 90 -120 -99 135 98 -139 -91 130 73 -112 -49 85 23 -51 7 15 -40 22 68 -54 -95 85 110 -106 -117 116 118 -121 -107 115 87 -97 -58 74 23 -43 10 10 -49 20 81 -50 -108 75 126 -93 -134 103 132 -107 -116 100 92 -84 -59 61 22 -38 18 8 -58 20 92 -45 -120 69 137 -83 -142 92 137 -93 -117 85 92 -74 -55 52 14 -27 28 5 -69 23 104 -45 -130 67 144 -80 -147 86 135 -85 -116 79 86 -67 -44 47 3 -22 40 -1 -79 25 111 -49 -137 67 147 -80 -145 85 135 -82 -111 76 76 -59 -34 39 -10 -17 50 -10 -89 33 120 -56 -140 72 147 -84 -144 90 124 -86 -96 73 62 -56 -22 34 -23 -9 63 -20 -100 45 122 -68 -139 86 142 -95 -132 94 112 -90 -83 72 45 -52 -4 24 -37 7 72 -36 -102 65 124 -87 -134 101 129 -108 -118 106 93 -94 -61 73 24 -44 11 12 -49 23 79 -57 -101 85 118 -108 -119 121 111 -125 -94 115 70 -97 -39 68 4 -31 26 -7 -56 46 79 -80 -94 112 100 -133 -96 140 84 -137 -64 120 40 -93 -14 58 -12 -12 36 -32 -55 74 69 -110 -73 140 71 -153 -62 155 49 -144 -29 120 10 -83 8 40 -23 10 38 -57 -42 101 44 -134 -41 159 31 -168 -21 161 4 -141 9 106 -20 -63 26 15 -29 36 27 -82 -20 122 7 -152 5 167 -19 -165 32 153 -42 -122 44 83 -42 -37 33 -12 -19 59 0 -101 20 132 -44 -149 62 153 -76 -145 81 118 -80 -89 70 48 -50 -8 26 -36 7 73 -39 -100 70 118 -98 -123 115 115 -124 -100 120 75 -106 -42 76 11 -42 21 -1 -49 44 65 -84 -77 121 79 -143 -71 156 56 -152 -38 135 17 -106 3 64 -21 -15 33 -34 -35 82 35 -122 -25 151 12 -168 4 166 -18 -152 31 121 -36 -79 38 33 -32 18 16 -67 2 105 -25 -134 46 150 -68 -150 84 137 -91 -111 86 76 -72 -37 49 -6 -17 44 -20 -73 58 96 -91 -101 121 102 -138 -89 141 69 -132 -42 108 16 -72 10 31 -29 18 42 -68 -46 112 42 -146 -30 164 16 -168 3 157 -19 -130 30 87 -35 -41 32 -9 -23 59 3 -98 19 131 -45 -149 66 152 -85 -137 92 111 -88 -76 77 38 -54 2 20 -40 19 67 -63 -86 99 93 -128 -88 147 73 -152 -51 142 29 -115 -4 76 -15 -28 29 -23 -32 73 29 -115 -16 148 -3 -165 20 166 -38 -152 52 122 -58 -81 51 34 -37 14 13 -56 19 95 -52 -115 84 124 -112 -118 127 100 -130 -75 118 45 -92 -12 57 -17 -11 36 -40 -47 87 49 -127 -39 155 23 -169 -3 163 -17 -144 33 110 -39 -65 39 15 -29 35 5 -78 20 113 -51 -133 80 138 -104 -125 117 104 -117 -73 104 37 -73 -3 33 -28 11 48 -61 -59 105 53 -141 -41 162 23 -167 -2 156 -19 -128 33 87 -37 -37 30 -15 -17 60 -6 -98 38 124 -68 -136 95 132 -112 -111 120 84 -110 -50 87 15 -52 16 5 -38 44 49 -91 -49 129 37 -157 -19 168 -4 -163 25 137 -40 -100 45 56 -39 -3 22 -45 6 82 -38 -110 72 123 -103 -121 125 103 -133 -75 126 43 -104 -13 66 -14 -19 31 -31 -36 81 28 -125 -16 154 -8 -168 30 162 -54 -139 65 102 -64 -61 52 10 -27 32 -8 -68 49 89 -90 -95 123 87 -146 -70 155 43 -145 -18 120 -9 -78 26 30 -29 27 21 -74 0 114 -22 -139 54 150 -80 -142 99 118 -105 -84 95 43 -71 -7 35 -25 10 46 -61 -55 106 49 -143 -32 166 8 -166 19 151 -38 -123 50 78 -47 -30 34 -20 -7 63 -30 -91 70 105 -107 -105 134 88 -150 -64 145 33 -123 -5 86 -19 -38 27 -16 -24 68 10 -110 14 137 -46 -149 75 144 -98 -121 105 87 -99 -46 76 8 -39 23 -8 -44 58 49 -106 -39 141 21 -164 4 166 -30 -152 53 119 -61 -76 54 26 -35 19 3 -56 39 81 -81 -88 121 80 -150 -60 160 32 -153 -4 128 -18 -86 33 35 -30 17 17 -66 12 103 -47 -124 85 127 -115 -112 132 87 -131 -52 117 16 -85 10 37 -27 17 31 -68 -18 115 -8 -142 39 156 -70 -144 92 123 -105 -86 97 45 -72 -3 34 -27 12 44 -66 -46 113 31 -149 -8 166 -22 -163 50 142 -67 -105 71 60 -58 -12 31 -28 14 58 -58 -70 105 66 -144 -51 163 22 -167 9 148 -32 -114 44 66 -43 -14 27 -36 6 73 -46 -94 94 98 -128 -84 152 57 -158 -26 144 -6 -110 26 65 -33 -12 25 -41 -2 83 -33 -111 73 120 -110 -109 138 85 -147 -52 135 17 -103 13 60 -27 -7 26 -48 -7 94 -20 -124 58 136 -93 -130 119 104 -132 -68 123 30 -95 5 50 -24 2 30 -56 -17 104 -8 -137 43 148 -78 -140 105 116 -117 -77 111 36 -83 3 41 -27 11 35 -64 -26 111 3 -144 33 157 -66 -147 93 121 -106 -81 99 39 -75 2 29 -28 22 38 -74 -30 122 7 -150 25 160 -60 -150 85 121 -99 -77 89 33 -64 6 19 -32 33 42 -85 -33 128 10 -156 26 163 -58 -149 82 115 -92 -71 84 27 -53 15 7 -37 46 44 -96 -32 137 5 -162 31 162 -60 -143 85 106 -89 -60 78 15 -42 21 -5 -44 60 43 -111 -24 146 -3 -164 41 160 -70 -132 89 91 -89 -45 67 2 -27 30 -25 -43 77 38 -123 -15 153 -21 -162 54 150 -83 -117 96 76 -87 -28 57 -11 -12 35 -41 -41 95 25 -135 3 157 -41 -159 75 137 -97 -97 99 52 -80 -8 46 -23 5 37 -63 -31 111 8 -144 29 155 -68 -147 97 114 -111 -73 102 28 -72 8 26 -30 28 31 -81 -10 123 -22 -147 62 147 -98 -124 119 90 -121 -43 98 3 -58 22 4 -29 49 15 -99 18 131 -56 -138 97 124 -126 -92 137 51 -121 -11 88 -19 -37 29 -20 -17 71 -12 -109 53 123 -96 -115 132 88 -148 -50 141 12 -112 21 66 -31 -13 24 -42 5 83 -48 -102 95 100 -134 -76 158 41 -158 -2 134 -30 -91 45 39 -36 15 8 -59 37 81 -89 -80 131 61 -161 -24 165 -17 -149 47 110 -60 -58 52 8 -24 35 -22 -57 75 57 -123 -36 157 1 -168 41 153 -71 -117 86 70 -79 -20 48 -18 3 42 -56 -37 109 12 -143 26 157 -66 -144 99 112 -113 -68 105 20 -72 14 23 -29 35 22 -86 8 123 -49 -135 94 125 -126 -94 140 50 -131 -7 97 -20 -46 30 -10 -18 61 -18 -94 64 105 -114 -92 148 57 -162 -17 151 -22 -115 43 63 -47 -10 23 -37 19 67 -71 -71 120 50 -156 -15 168 -27 -158 61 120 -79 -69 72 19 -41 20 -7 -41 65 38 -113 -8 146 -32 -156 73 137 -107 -102 116 53 -104 -10 66 -20 -11 26 -48 -9 94 -25 -121 71 124 -117 -105 144 62 -148 -19 129 -18 -85 37 28 -30 24 0 -67 47 84 -98 -78 141 48 -166 -5 163 -37 -133 62 87 -70 -33 48 -13 -4 42 -51 -47 104 24 -143 15 159 -57 -148 95 112 -113 -65 106 18 -73 16 20 -29 38 14 -88 21 119 -67 -125 114 103 -146 -62 152 17 -131 23 90 -41 -32 32 -21 -1 62 -48 -79 102 65 -146 -33 167 -9 -161 53 130 -76 -81 79 29 -51 15 4 -37 52 31 -103 -3 141 -41 -149 87 130 -121 -91 133 42 -115 1 73 -25 -16 26 -38 1 82 -47 -101 98 93 -141 -60 162 16 -157 28 127 -57 -74 61 20 -35 26 -14 -48 71 46 -122 -16 153 -28 -157 75 139 -108 -93 117 42 -91 3 51 -26 7 22 -65 6 102 -54 -116 103 101 -144 -60 158 16 -148 27 107 -48 -52 46 0 -13 43 -37 -60 91 47 -140 -11 161 -36 -157 80 124 -105 -76 101 23 -73 15 20 -26 38 14 -89 25 115 -76 -116 124 91 -152 -44 155 -3 -128 38 77 -50 -23 31 -28 13 55 -67 -56 120 26 -156 17 163 -65 -139 99 95 -108 -41 89 -3 -43 25 -14 -21 71 -12 -107 61 113 -113 -94 150 52 -161 -4 139 -36 -95 57 37 -42 14 3 -45 50 50 -110 -25 147 -20 -158 68 140 -106 -99 121 46 -103 1 61 -26 -2 24 -55 10 89 -61 -100 113 83 -152 -39 165 -11 -147 54 104 -70 -47 58 -3 -15 35 -42 -37 97 10 -137 35 146 -89 -128 126 83 -138 -32 119 -14 -74 34 15 -24 38 -13 -74 68 76 -122 -52 159 5 -168 45 145 -82 -95 92 42 -72 7 26 -30 32 22 -90 16 119 -68 -121 119 93 -153 -43 156 -7 -128 43 76 -53 -17 28 -31 19 51 -78 -42 127 3 -155 49 151 -96 -115 124 64 -121 -12 87 -25 -30 30 -28 -3 71 -48 -89 105 72 -148 -32 168 -23 -153 65 113 -87 -56 75 4 -35 27 -24 -27 79 -5 -118 57 124 -109 -101 147 52 -155 0 132 -39 -84 56 24 -36 25 -13 -48 71 40 -122 -2 151 -52 -148 103 112 -132 -58 127 7 -91 26 33 -31 24 2 -66 50 78 -107 -58 154 10 -167 43 148 -85 -101 102 43 -83 4 38 -27 23 18 -77 23 104 -78 -104 130 71 -164 -16 157 -34 -126 65 70 -67 -13 35 -27 21 35 -80 -9 123 -41 -135 95 115 -139 -69 150 11 -130 34 80 -49 -21 30 -30 17 55 -77 -41 129 1 -154 55 148 -106 -106 131 51 -123 1 82 -30 -22 27 -33 10 68 -66 -70 121 40 -160 13 162 -67 -134 103 80 -106 -22 77 -18 -22 26 -38 0 81 -51 -94 109 75 -153 -26 166 -30 -146 74 99 -88 -37 69 -12 -17 28 -43 -11 93 -33 -115 94 102 -143 -59 164 3 -150 47 105 -69 -45 56 -8 -12 32 -48 -25 104 -17 -132 72 124 -125 -85 153 27 -144 25 106 -54 -47 46 -9 -7 39 -53 -37 109 -2 -145 56 138 -111 -102 144 46 -140 8 101 -41 -44 38 -14 0 50 -57 -49 114 13 -150 43 149 -98 -115 131 58 -130 -2 93 -33 -37 33 -22 4 59 -61 -59 120 26 -157 32 156 -85 -122 123 62 -123 -6 85 -28 -25 26 -32 9 68 -66 -67 124 32 -158 26 159 -80 -122 114 64 -111 -6 74 -27 -14 23 -44 15 77 -74 -74 131 36 -163 25 158 -79 -120 110 59 -102 -3 62 -28 0 20 -54 23 86 -85 -75 139 35 -166 28 155 -80 -109 106 49 -93 3 47 -30 15 11 -67 35 89 -95 -73 150 25 -167 36 149 -87 -99 105 38 -82 12 30 -28 29 5 -78 48 91 -110 -65 156 10 -165 49 138 -94 -83 102 22 -72 19 14 -26 47 -8 -86 67 89 -127 -51 161 -7 -160 68 125 -101 -63 98 6 -56 28 -5 -18 59 -25 -89 89 74 -143 -29 166 -34 -151 87 101 -108 -37 89 -10 -38 30 -25 -3 73 -47 -85 112 57 -155 1 165 -61 -133 102 75 -108 -13 74 -24 -14 23 -44 16 76 -76 -71 133 27 -162 36 152 -91 -106 119 43 -103 9 55 -29 6 12 -57 39 70 -106 -47 150 -10 -160 74 129 -117 -71 122 8 -89 29 30 -28 27 -8 -62 70 55 -130 -8 158 -54 -142 112 92 -136 -29 119 -24 -67 42 6 -17 44 -38 -52 100 20 -143 39 147 -102 -108 139 46 -139 13 98 -45 -36 39 -19 6 44 -69 -28 122 -25 -141 91 115 -139 -61 153 -6 -123 50 67 -59 -2 21 -32 36 29 -95 17 126 -77 -116 136 65 -162 0 146 -56 -91 74 28 -51 18 -6 -28 66 -4 -105 65 104 -126 -64 162 0 -159 62 109 -91 -46 78 -8 -28 27 -37 -3 82 -54 -93 117 55 -159 7 161 -70 -122 108 58 -103 3 58 -29 5 15 -56 37 74 -102 -45 151 -14 -157 81 125 -125 -60 126 -2 -87 36 23 -27 31 -21 -55 82 33 -135 25 148 -93 -117 140 56 -144 8 109 -50 -45 46 -11 -4 37 -62 -20 114 -35 -130 100 101 -149 -41 160 -26 -125 71 62 -70 -2 28 -27 31 14 -87 38 106 -104 -78 153 16 -167 50 131 -95 -67 94 5 -56 26 -7 -13 61 -37 -79 103 53 -152 11 160 -78 -123 123 59 -123 3 80 -39 -16 23 -37 27 52 -93 -24 140 -37 -144 105 103 -146 -35 142 -27 -96 58 32 -42 20 -9 -35 76 2 -117 63 115 -126 -71 163 0 -153 61 103 -87 -36 64 -15 -12 27 -52 13 89 -75 -82 138 31 -166 41 146 -100 -90 120 20 -92 24 32 -30 30 -12 -60 77 44 -132 13 152 -85 -121 137 60 -144 9 109 -52 -46 46 -13 1 36 -63 -10 113 -48 -120 116 81 -161 -13 157 -55 -109 86 43 -72 14 18 -27 44 -8 -85 71 79 -134 -28 164 -43 -146 106 87 -124 -19 98 -30 -37 31 -23 10 53 -76 -34 129 -26 -143 98 109 -146 -40 149 -27 -107 63 40 -52 16 -2 -29 66 -2 -108 69 103 -135 -52 165 -23 -149 83 90 -103 -24 74 -23 -17 25 -46 24 71 -91 -47 144 -16 -156 87 116 -136 -48 136 -18 -87 50 24 -32 28 -24 -35 88 -4 -124 76 111 -138 -56 164 -20 -140 75 78 -90 -11 51 -26 11 14 -66 40 82 -111 -47 156 -22 -155 95 108 -130 -35 116 -25 -64 44 -2 -10 41 -53 -31 113 -20 -136 96 103 -150 -36 159 -35 -119 79 52 -71 7 22 -26 43 -5 -84 69 79 -134 -25 165 -50 -141 110 78 -128 -6 94 -37 -31 31 -26 18 46 -86 -13 132 -57 -127 125 75 -160 1 143 -63 -84 81 18 -47 24 -17 -15 73 -41 -87 109 50 -158 21 156 -92 -103 129 32 -113 28 55 -39 9 3 -42 61 27 -116 35 132 -106 -92 156 19 -155 51 105 -85 -34 66 -18 -8 22 -55 21 81 -91 -57 148 -7 -159 86 119 -131 -44 127 -24 -76 48 8 -23 34 -41 -30 103 -25 -124 100 92 -155 -21 161 -56 -115 96 44 -82 15 26 -28 35 -13 -70 81 48 -139 13 154 -92 -113 140 38 -138 32 89 -60 -17 36 -25 27 23 -88 30 107 -105 -73 158 1 -163 73 113 -112 -39 97 -21 -42 31 -21 9 52 -78 -34 132 -36 -138 110 93 -155 -15 145 -55 -88 77 21 -48 25 -15 -14 70 -41 -86 114 44 -162 33 150 -105 -91 136 14 -109 36 48 -45 16 -5 -38 71 5 -118 66 109 -138 -49 167 -30 -137 92 71 -101 -3 58 -32 8 9 -55 56 50 -121 5 147 -82 -118 142 46 -151 32 107 -70 -35 55 -18 1 23 -66 26 92 -99 -60 153 -13 -158 92 106 -131 -29 117 -35 -58 45 -8 -3 37 -64 -11 112 -57 -110 131 56 -164 30 143 -90 -75 106 4 -65 30 -4 -10 50 -52 -49 117 -9 -143 89 112 -147 -35 154 -41 -105 80 34 -62 17 -1 -20 62 -32 -81 104 44 -154 35 149 -109 -90 143 8 -116 47 50 -50 11 1 -32 65 -6 -104 81 86 -144 -18 164 -63 -126 117 49 -112 19 60 -40 8 6 -43 62 22 -115 46 122 -124 -68 164 -16 -145 83 80 -99 -6 60 -30 8 6 -55 57 50 -123 11 145 -91 -109 149 27 -151 48 95 -81 -22 53 -25 10 13 -66 44 75 -119 -25 156 -58 -136 124 64 -146 15 102 -60 -31 44 -20 13 25 -78 31 97 -107 -59 160 -23 -153 102 91 -132 -11 103 -41 -38 37 -23 17 31 -82 15 114 -93 -85 157 10 -159 75 109 -115 -29 97 -28 -35 30 -27 20 44 -90 -1 127 -79 -108 147 34 -164 49 118 -101 -40 87 -19 -29 28 -34 23 53 -94 -17 138 -62 -125 135 54 -161 31 122 -83 -49 75 -15 -20 23 -42 23 69 -96 -31 144 -50 -134 127 70 -156 15 121 -72 -49 67 -12 -11 23 -54 24 78 -100 -40 150 -39 -143 117 77 -147 7 116 -61 -45 54 -16 -1 24 -64 26 89 -102 -51 156 -33 -147 113 81 -143 3 109 -55 -37 47 -21 14 25 -75 30 97 -109 -53 158 -32 -146 110 82 -136 1 99 -49 -29 36 -25 25 21 -89 37 102 -116 -53 162 -32 -147 107 73 -129 6 86 -47 -17 24 -32 38 21 -97 47 106 -125 -50 164 -41 -138 112 64 -123 14 74 -45 -4 13 -36 54 14 -107 59 105 -135 -37 167 -52 -131 112 50 -113 21 57 -41 11 -1 -38 71 3 -115 76 98 -145 -21 164 -66 -114 116 33 -100 29 38 -33 24 -20 -37 87 -12 -118 95 87 -156 -1 158 -83 -96 118 16 -88 35 21 -24 36 -37 -30 101 -33 -118 115 67 -165 24 147 -99 -72 115 -7 -69 40 1 -9 40 -59 -16 111 -59 -105 137 38 -166 54 126 -113 -46 107 -26 -49 36 -17 11 37 -81 7 116 -91 -87 155 5 -158 84 100 -122 -12 93 -39 -23 28 -31 34 28 -96 38 111 -120 -57 166 -37 -140 110 64 -120 16 70 -48 0 10 -37 58 5 -104 72 87 -142 -14 157 -74 -108 124 22 -107 38 41 -40 17 -13 -25 75 -26 -98 105 51 -151 34 135 -107 -61 125 -14 -79 50 11 -26 26 -37 -4 83 -61 -74 128 6 -147 78 99 -127 -16 111 -44 -48 53 -12 -1 21 -55 25 77 -96 -34 141 -47 -121 114 49 -127 28 83 -61 -15 35 -24 23 2 -65 62 51 -118 14 127 -92 -76 132 -4 -111 58 44 -62 9 11 -18 41 -26 -56 91 10 -121 68 92 -123 -20 125 -51 -73 75 6 -44 24 -11 0 46 -60 -23 106 -42 -100 110 39 -128 38 94 -79 -28 67 -22 -15 19 -28 32 29 -83 22 97 -92 -54 130 -23 -111 79 46 -88 12 43 -30 8 -1 -28 57 -5 -85 70 60 -118 9 116 -74 -63 97 -4 -68 36 13 -22 23 -29 -6 67 -50 -58 104 2 -115 69 72 -106 -4 85 -42 -32 39 -13 1 13 -48 30 51 -87 -7 108 -60 -77 105 12 -99 46 50 -56 3 20 -18 26 -13 -43 67 9 -97 53 74 -102 -15 107 -47 -63 70 5 -43 23 -6 -1 31 -47 -11 81 -46 -68 99 13 -108 50 69 -79 -10 61 -27 -15 17 -20 25 11 -63 37 59 -90 -12 104 -52 -70 87 11 -76 34 28 -32 11 -7 -11 45 -27 -48 80 5 -96 55 66 -91 -5 84 -43 -38 47 -3 -12 14 -28 20 34 -66 -2 85 -57 -55 96 -2 -89 49 43 -61 6 28 -19 12 -6 -26 50 -4 -70 58 46 -96 10 89 -61 -41 73 -9 -43 29 2 -6 19 -34 5 55 -55 -32 89 -22 -80 71 32 -82 19 51 -40 -7 20 -15 18 -5 -41 50 16 -79 31 67 -80 -21 85 -30 -53 54 7 -36 17 -4 -2 26 -39 -8 66 -40 -53 81 5 -84 47 46 -65 0 47 -25 -6 12 -17 26 -1 -49 44 34 -77 13 77 -61 -38 76 -12 -51 38 9 -24 12 -12 1 35 -41 -19 69 -28 -63 72 21 -79 29 50 -52 -6 34 -16 1 2 -20 33 5 -55 38 43 -74 0 78 -48 -39 63 -5 -42 27 5 -13 13 -21 2 39 -43 -24 71 -21 -65 64 23 -71 23 43 -40 -5 22 -13 10 -7 -26 41 6 -60 40 44 -70 -1 69 -42 -35 55 -7 -28 19 -4 1 15 -34 8 46 -45 -21 70 -23 -60 61 18 -61 21 29 -29 3 9 -10 22 -13 -26 51 0 -60 45 38 -69 7 58 -39 -23 42 -11 -15 13 -11 12 14 -40 18 45 -56 -13 69 -31 -44 57 4 -48 24 16 -22 8 -8 -4 28 -27 -24 56 -12 -55 49 23 -64 17 43 -41 -6 28 -15 1 3 -17 27 4 -44 33 33 -61 5 60 -42 -29 52 -9 -30 23 1 -6 9 -21 9 29 -40 -8 56 -31 -40 59 3 -52 32 24 -35 6 11 -11 12 -13 -13 37 -14 -42 48 15 -59 25 42 -48 -4 38 -22 -13 17 -8 7 3 -25 26 17 -50 14 48 -48 -15 55 -20 -34 34 3 -21 11 -4 0 13 -27 3 40 -35 -25 56 -15 -47 43 16 -46 15 21 -21 6 0 -7 21 -15 -20 40 -8 -46 38 23 -55 13 41 -34 -10 29 -11 -5 5 -13 17 2 -36 25 25 -51 8 48 -38 -19 46 -10 -26 24 -1 -8 7 -12 8 19 -34 1 42 -34 -22 50 -10 -40 32 14 -30 12 10 -9 10 -10 -3 28 -21 -23 46 -7 -42 37 19 -45 11 27 -27 -2 14 -9 7 -4 -16 29 -2 -37 32 20 -49 12 38 -34 -8 34 -16 -12 13 -8 7 3 -25 20 15 -40 9 40 -37 -14 43 -16 -27 29 -3 -17 10 -4 3 10 -23 5 31 -31 -12 45 -20 -31 40 4 -36 19 10 -16 4 -1 0 17 -18 -9 36 -17 -31 40 1 -42 26 20 -32 4 17 -13 3 0 -8 18 -10 -19 34 3 -41 28 24 -41 6 32 -23 -6 19 -8 -1 1 -11 16 0 -28 24 18 -41 9 35 -33 -11 34 -14 -15 16 -3 -2 5 -13 13 10 -31 12 29 -33 -7 41 -20 -24 31 -1 -20 14 -2 -2 6 -16 7 19 -28 -2 39 -26 -22 39 -5 -32 23 8 -20 9 3 -3 11 -18 0 26 -24 -15 40 -12 -33 33 8 -35 14 16 -17 3 5 -2 13 -15 -7 30 -14 -27 36 1 -38 24 18 -33 5 19 -16 2 2 -5 15 -11 -14 30 -4 -34 31 14 -41 14 25 -29 -1 19 -10 0 1 -8 17 -6 -21 29 5 -39 22 23 -38 2 31 -23 -8 18 -9 0 1 -9 18 -1 -29 24 17 -41 13 30 -36 -5 32 -15 -12 16 -5 1 1 -12 17 7 -33 18 23 -40 3 35 -28 -15 33 -10 -15 14 -5 2 4 -16 16 13 -32 12 30 -35 -5 39 -23 -19 30 -7 -15 12 -3 3 5 -20 14 17 -34 8 34 -33 -12 38 -14 -21 26 -3 -12 10 -6 2 6 -21 12 23 -35 1 38 -28 -18 39 -11 -27 22 0 -11 8 -4 5 12 -22 10 25 -32 -4 42 -24 -22 36 -6 -23 20 1 -10 8 -8 6 11 -25 7 29 -30 -7 42 -21 -23 34 -5 -25 16 2 -7 7 -11 7 14 -27 4 33 -31 -15 42 -15 -27 32 -1 -20 15 3 -6 7 -14 8 16 -29 4 34 -32 -14 41 -16 -26 29 2 -18 12 -2 -2 7 -16 10 18 -31 2 33 -30 -17 42 -15 -24 28 -1 -16 10 -1 0 6 -19 11 19 -32 5 36 -30 -16 38 -13 -21 26 -2 -13 8 -5 5 6 -22 13 21 -36 4 38 -31 -13 38 -13 -20 22 -1 -10 8 -9 8 6 -24 15 21 -38 5 34 -30 -11 36 -15 -20 19 -3 -5 6 -8 12 5 -27 20 19 -38 9 32 -34 -8 35 -17 -14 20 -4 -4 4 -11 14 2 -27 24 16 -39 13 29 -35 -4 32 -18 -9 16 -6 1 -2 -13 21 0 -28 29 11 -40 19 27 -35 0 27 -20 -5 10 -7 7 -4 -11 25 -8 -29 34 5 -40 24 21 -36 8 22 -20 1 8 -6 9 -10 -9 29 -13 -25 36 0 -38 29 15 -33 13 17 -17 3 3 -4 11 -15 -5 31 -20 -20 41 -10 -32 33 5 -30 16 9 -14 6 -3 3 14 -22 3 30 -28 -12 40 -18 -26 36 -3 -24 19 3 -11 8 -7 6 11 -28 9 25 -35 -1 39 -28 -15 35 -13 -19 18 -3 -3 6 -13 13 5 -30 20 21 -41 10 35 -34 -5 31 -17 -10 16 -7 4 -1 -13 21 -3 -29 29 7 -41 22 24 -38 7 25 -21 -1 9 -6 6 -7 -8 25 -14 -23 37 -4 -36 32 10 -37 17 16 -20 7 3 -4 9 -15 -1 26 -24 -15 38 -19 -27 36 -3 -30 24 6 -17 9 -2 3 8 -21 9 22 -32 0 37 -30 -12 37 -19 -19 23 -3 -8 6 -6 10 0 -24 23 10 -38 17 28 -39 2 31 -25 -6 20 -9 -1 1 -7 18 -10 -20 32 -4 -34 32 9 -39 20 19 -28 4 13 -12 6 -6 -2 19 -22 -8 37 -21 -23 40 -8 -31 28 3 -23 15 0 -4 6 -14 9 16 -30 8 28 -35 -4 38 -26 -16 33 -8 -14 12 -4 2 1 -15 20 2 -31 26 15 -40 16 27 -34 3 23 -17 -2 8 -7 10 -10 -8 27 -16 -23 37 -8 -35 32 8 -33 16 11 -19 6 -1 -1 11 -18 5 27 -29 -3 38 -27 -17 37 -12 -21 24 -2 -12 7 -7 7 4 -22 21 11 -38 17 25 -38 7 30 -27 -6 19 -11 -1 0 -7 18 -14 -16 34 -8 -31 37 2 -37 24 14 -29 10 9 -8 7 -9 3 16 -26 4 33 -30 -10 41 -20 -19 36 -7 -18 14 -1 1 5 -13 17 2 -28 24 16 -40 16 28 -36 4 27 -21 -1 10 -5 6 -9 -6 26 -18 -19 37 -11 -32 35 1 -33 22 7 -21 9 0 -1 6 -19 10 18 -35 8 35 -35 -7 37 -23 -13 27 -8 -7 9 -7 9 -6 -19 26 -1 -34 32 9 -39 23 19 -33 8 14 -16 5 -2 0 13 -20 -1 30 -27 -12 40 -21 -23 38 -7 -22 21 -1 -8 5 -8 12 3 -25 24 14 -38 18 26 -37 5 27 -26 -3 15 -11 4 -4 -4 21 -18 -12 36 -18 -27 38 -8 -33 29 2 -22 13 1 -6 6 -14 12 10 -30 17 24 -40 6 33 -31 -5 28 -18 -6 12 -7 8 -6 -10 25 -14 -22 37 -8 -33 34 6 -34 22 9 -20 8 -1 -1 7 -17 12 18 -33 8 30 -36 -3 37 -26 -8 26 -11 -6 7 -6 11 -6 -13 29 -9 -29 35 1 -36 30 12 -31 16 10 -14 7 -4 3 10 -23 10 24 -35 5 33 -32 -7 35 -20 -11 21 -10 -2 1 -7 18 -11 -20 34 -6 -31 33 4 -37 27 12 -30 14 5 -8 5 -10 5 13 -28 10 26 -37 2 35 -32 -9 31 -17 -10 17 -7 4 -4 -9 24 -13 -19 35 -9 -33 37 4 -32 25 9 -23 10 0 -3 6 -14 12 12 -34 14 28 -40 4 33 -32 -4 26 -14 -5 8 -5 10 -9 -9 29 -19 -20 39 -12 -28 37 -2 -29 23 2 -13 10 -5 6 4 -22 19 10 -37 19 22 -40 10 28 -29 2 19 -14 2 1 -2 14 -19 -3 29 -26 -13 39 -21 -23 35 -10 -21 22 -2 -6 3 -10 14 -3 -25 28 3 -36 30 15 -39 19 18 -27 9 10 -9 6 -8 6 15 -28 6 28 -35 -2 37 -31 -9 30 -15 -10 15 -7 4 -5 -9 23 -14 -20 36 -10 -30 39 -2 -33 26 5 -23 11 -2 -1 5 -17 16 11 -33 20 20 -40 14 26 -34 4 25 -18 2 6 -5 10 -14 0 24 -27 -7 37 -28 -15 37 -18 -18 25 -7 -10 8 -5 9 -3 -17 28 -7 -29 35 1 -37 30 7 -30 15 7 -13 6 -6 4 7 -25 16 17 -38 15 26 -40 5 28 -28 -1 17 -13 3 -2 -3 17 -22 -4 33 -26 -13 39 -24 -20 36 -12 -18 19 -4 -1 1 -9 18 -6 -23 32 -5 -34 35 2 -35 25 7 -23 12 3 -5 5 -14 14 8 -30 20 19 -40 13 28 -36 5 24 -22 1 9 -7 9 -13 0 21 -27 -2 35 -31 -9 37 -24 -14 28 -12 -9 7 -5 9 -6 -12 27 -15 -21 39 -9 -30 36 -2 -30 23 1 -12 9 -5 6 2 -22 24 2 -35 28 13 -39 22 18 -33 13 11 -13 5 -3 2 10 -23 10 19 -37 9 30 -37 1 30 -26 -3 18 -12 0 1 -2 16 -21 -3 33 -29 -11 39 -23 -18 34 -14 -16 18 -5 0 0 -7 23 -10 -20 35 -12 -29 38 -6 -31 29 2 -19 16 -1 -3 4 -12 18 1 -30 30 6 -40 27 14 -35 18 13 -24 9 3 -3 6 -15 13 13 -32 17 24 -40 10 30 -35 3 22 -18 3 7 -4 10 -15 4 23 -31 0 34 -34 -6 37 -26 -12 24 -13 -3 6 -4 11 -15 -9 29 -23 -14 40 -20 -22 37 -13 -22 23 -5 -5 7 -6 13 -7 -16 31 -12 -28 39 -5 -33 32 0 -25 19 3 -8 6 -7 14 0 -24 29 3 -35 30 8 -38 22 14 -27 13 4 -7 6 -9 10 8 -29 23 15 -39 19 23 -38 12 21 -25 6 7 -7 8 -12 7 16 -29 12 26 -41 9 32 -33 2 24 -21 1 8 -7 10 -11 5 21 -29 3 34 -33 -3 35 -27 -7 26 -15 -3 7 -4 11 -12 -2 26 -24 -7 39 -26 -13 39 -20 -15 26 -11 -6 8 -5 11 -10 -8 30 -21 -16 39 -18 -25 37 -13 -20 25 -6 -6 5 -7 13 -9 -15 31 -13 -24 38 -12 -29 36 -5 -22 19 -3 -6 5 -9 15 -6 -20 31 -6 -31 38 -2 -35 28 1 -24 17 -1 -4 5 -11 17 -1 -24 31 0 -37 32 5 -36 26 6 -23 13 0 -4 6 -13 15 4 -28 29 7 -37 31 12 -35 21 12 -22 11 1 -2 4 -17 17 9 -30 24 10 -42 23 16 -35 17 13 -17 8 -1 0 4 -18 18 11 -34 23 16 -41 19 19 -33 14 13 -16 8 -2 1 7 -21 15 13 -34 21 19 -41 17 20 -32 12 14 -14 6 -3 4 7 -26 15 14 -38 19 23 -40 14 22 -31 9 11 -12 5 -7 6 10 -26 16 18 -40 18 27 -38 13 22 -29 8 9 -9 5 -8 6 10 -29 16 19 -41 16 23 -40 11 20 -25 6 7 -7 7 -13 10 11 -31 19 20 -39 17 25 -34 10 17 -25 9 4 -6 7 -16 12 13 -33 18 20 -40 17 22 -36 12 16 -20 6 1 0 8 -17 15 13 -34 20 20 -41 21 20 -33 13 14 -17 6 -3 2 7 -21 19 11 -36 26 16 -41 20 18 -29 14 8 -12 6 -6 6 5 -23 22 9 -36 27 13 -39 23 13 -29 15 5 -10 7 -10 11 3 -23 27 3 -36 29 9 -38 26 8 -26 17 3 -6 4 -11 16 0 -24 29 0 -35 33 3 -34 27 4 -23 15 -3 -2 3 -11 21 -6 -23 34 -9 -32 37 -4 -30 29 -2 -16 13 -3 3 0 -11 25 -12 -19 37 -14 -26 39 -9 -23 25 -6 -10 9 -6 8 -7 -9 27 -16 -15 38 -22 -19 39 -17 -14 26 -11 -5 5 -4 13 -13 -4 27 -26 -10 38 -29 -11 39 -22 -7 23 -11 -1 1 -2 14 -19 2 27 -32 2 35 -35 0 32 -27 0 15 -13 4 -3 3 13 -26 10 22 -36 13 26 -37 9 22 -30 6 10 -9 6 -8 8 10 -28 20 15 -39 25 18 -37 19 15 -25 10 3 -4 3 -15 15 2 -28 30 1 -37 34 6 -32 25 3 -20 11 -3 4 -1 -12 23 -6 -24 35 -11 -28 37 -10 -21 27 -8 -11 9 -5 7 -7 -8 28 -21 -14 39 -23 -15 37 -23 -12 25 -11 -3 5 -5 12 -17 0 27 -31 0 33 -36 0 30 -28 0 18 -15 5 -2 -1 11 -21 11 19 -35 16 24 -38 15 21 -29 10 10 -12 5 -8 10 5 -27 25 7 -36 30 8 -38 26 7 -27 15 0 -4 1 -10 18 -7 -22 32 -10 -28 39 -11 -25 32 -7 -15 17 -6 4 -3 -8 23 -21 -11 36 -29 -11 39 -24 -11 29 -17 -4 8 -7 9 -13 2 21 -29 8 25 -38 8 28 -33 8 18 -20 6 0 -1 6 -19 16 9 -35 25 12 -39 26 11 -31 20 5 -15 8 -6 9 -2 -17 29 -9 -26 38 -11 -28 36 -9 -21 23 -6 -3 4 -4 14 -14 -7 31 -26 -10 38 -29 -9 34 -24 -3 18 -13 5 -5 3 13 -24 11 22 -37 16 26 -39 13 18 -26 11 7 -7 8 -10 12 3 -26 29 1 -34 33 2 -34 28 -1 -20 16 -4 -2 -1 -8 22 -15 -16 36 -23 -19 38 -23 -14 30 -14 -7 11 -8 9 -11 0 22 -29 8 28 -39 9 29 -34 8 18 -19 7 2 0 7 -18 19 5 -32 29 5 -36 28 5 -29 21 0 -12 9 -5 11 -6 -13 30 -17 -19 39 -21 -20 38 -18 -11 23 -13 -1 2 -3 14 -19 4 24 -34 8 30 -36 8 25 -29 9 11 -12 6 -8 10 5 -23 24 4 -36 34 4 -33 29 1 -22 18 -2 -2 1 -9 19 -14 -11 35 -25 -14 39 -24 -9 31 -20 -3 12 -7 7 -11 5 17 -30 14 22 -41 17 22 -36 14 14 -21 9 0 0 2 -15 22 -3 -28 36 -7 -30 37 -8 -23 28 -7 -10 10 -5 10 -10 -5 25 -25 -3 35 -34 2 31 -30 2 20 -16 5 -1 3 7 -21 17 11 -34 29 8 -36 30 6 -28 22 0 -8 6 -7 14 -8 -13 30 -20 -15 39 -24 -13 35 -22 -8 19 -11 4 -4 1 12 -27 12 19 -39 20 21 -41 20 13 -27 16 1 -5 5 -10 17 -5 -21 35 -13 -26 39 -17 -21 33 -13 -11 14 -8 5 -9 2 20 -30 7 27 -39 10 26 -35 10 17 -21 9 0 -2 3 -15 21 -3 -26 34 -6 -29 37 -10 -23 28 -10 -8 9 -5 12 -12 -1 26 -29 3 30 -34 5 27 -30 8 18 -17 6 -3 4 4 -20 24 2 -32 34 -3 -33 34 -7 -22 22 -6 -4 5 -7 13 -17 -2 28 -31 -1 34 -35 4 27 -27 6 12 -12 7 -8 8 3 -24 24 2 -34 34 -3 -31 31 -6 -19 18 -7 0 -2 -5 19 -20 0 31 -34 1 34 -35 6 25 -25 9 5 -6 5 -15 15 1 -28 30 -2 -34 36 -7 -27 29 -8 -11 13 -7 5 -8 -2 22 -27 2 31 -38 5 27 -34 11 17 -18 9 -2 2 3 -16 22 -2 -27 35 -7 -28 37 -12 -20 25 -10 -4 4 -3 13 -19 5 25 -34 12 27 -37 15 19 -31 13 6 -13 7 -7 12 -2 -19 30 -12 -24 39 -18 -19 36 -17 -10 22 -12 1 -3 1 14 -24 14 20 -39 20 16 -39 24 10 -23 16 0 -3 0 -11 19 -14 -11 38 -25 -12 37 -29 -6 29 -23 -1 10 -7 7 -12 12 9 -29 26 5 -36 31 2 -31 28 -4 -16 13 -6 7 -9 -5 21 -25 0 31 -36 4 29 -34 8 17 -19 6 -1 1 2 -16 23 -4 -26 37 -10 -26 37 -15 -17 26 -12 -1 4 -4 11 -19 7 18 -35 18 19 -41 23 13 -30 18 2 -9 8 -7 14 -10 -14 32 -22 -10 38 -27 -5 32 -26 3 13 -12 4 -9 6 4 -25 25 2 -34 34 -4 -31 33 -7 -15 19 -6 1 -4 -2 18 -25 6 25 -36 14 24 -38 16 11 -22 13 0 -1 2 -11 21 -12 -16 35 -22 -16 38 -26 -7 28 -21 2 6 -5 7 -16 14 5 -32 31 1 -35 35 -4 -26 29 -7 -8 10 -7 9 -14 2 25 -31 10 26 -39 16 19 -33 14 9 -15 8 -5 9 -5 -12 28 -19 -15 36 -27 -10 34 -26 -1 20 -14 5 -4 5 4 -24 25 2 -31 34 -3 -29 34 -11 -18 21 -8 1 -1 -1 14 -22 11 19 -38 18 20 -37 22 8 -26 15 -1 -3 1 -7 20 -15 -9 34 -29 -2 36 -33 3 26 -23 7 6 -4 6 -14 18 -5 -23 33 -12 -25 40 -20 -17 30 -16 -4 11 -8 7 -15 11 12 -33 24 10 -39 32 0 -30 26 -2 -11 9 -6 12 -11 0 23 -32 8 28 -42 16 19 -33 18 7 -13 8 -5 9 -7 -12 30 -22 -12 37 -32 -6 31 -26 4 15 -13 6 -4 6 0 -20 27 -7 -26 38 -13 -22 36 -17 -10 19 -12 4 -4 4 9 -26 20 10 -37 30 4 -32 31 -3 -18 19 -5 1 -3 -2 17 -25 8 23 -38 19 19 -37 23 9 -22 14 -2 1 -3 -8 23 -19 -5 33 -33 1 31 -33 9 19 -23 8 -1 0 0 -14 23 -10 -18 36 -22 -14 38 -26 -4 24 -17 4 2 -2 7 -17 21 -2 -27 37 -9 -28 37 -15 -16 25 -13 -1 2 -2 9 -21 15 11 -35 27 5 -35 32 -3 -22 22 -7 -4 3 -4 13 -19 6 23 -37 17 18 -39 24 8 -26 20 -2 -7 3 -7 16 -17 -2 31 -35 6 30 -38 14 17 -26 13 3 -6 3 -10 18 -13 -12 33 -29 -6 34 -32 2 25 -23 8 4 -4 4 -13 18 -8 -17 36 -20 -17 37 -25 -6 24 -21 4 4 -2 6 -16 18 -1 -28 35 -11 -26 38 -18 -13 25 -15 -2 3 -2 9 -17 14 8 -32 31 -1 -32 36 -11 -20 27 -11 -2 3 -4 9 -20 12 12 -36 26 6 -36 31 -3 -21 21 -7 -4 3 -3 13 -19 8 20 -36 22 16 -38 27 3 -25 20 -5 -3 1 -6 15 -22 4 26 -34 16 20 -37 21 9 -26 18 -1 -2 1 -7 19 -20 -1 30 -36 9 26 -37 17 10 -23 12 -1 -1 -1 -7 22 -20 -5 33 -33 3 30 -34 12 15 -21 11 -1 2 -1 -11 23 -21 -10 36 -30 -2 32 -32 7 14 -18 10 -3 5 -1 -14 27 -17 -16 36 -28 -4 30 -31 4 16 -17 7 -3 6 -1 -18 29 -14 -17 39 -28
0.000000 0.049907 0.099628 0.149166 0.198522 0.247699 0.296699 0.345523 0.394174 0.442652 0.490961 0.539101 0.587075 0.634885 0.682531 0.730015 0.777340 0.824507 0.871517 0.918372 0.965074 1.011623 1.058022 1.104272 1.150374 1.196330 1.242141 1.287808 1.333333 1.378718 1.423962 1.469069 1.514038 1.558872 1.603571 1.648137 1.692570 1.736873 1.781045 1.825089 1.869006 1.912795 1.956460 2.000000 2.043417 2.086711 2.129885 2.172938 2.215872 2.258687 2.301386 2.343968 2.386435 2.428787 2.471026 2.513152 2.555167 2.597071 2.638865 2.680550 2.722126 2.763595 2.804958 2.846215 2.887367 2.928415 2.969359 3.010201 3.050941 3.091580 3.132119 3.172558 3.212898 3.253140 3.293285 3.333333 3.373285 3.413142 3.452904 3.492573 3.532148 3.571630 3.611020 3.650319 3.689527 3.728645 3.767674 3.806614 3.845465 3.884229 3.922905 3.961496 4.000000 4.038419 4.076753 4.115003 4.153169 4.191253 4.229253 4.267172 4.305009 4.342765 4.380440 4.418036 4.455552 4.492989 4.530348 4.567629 4.604832 4.641958 4.679008 4.715982 4.752880 4.789703 4.826451 4.863125 4.899726 4.936253 4.972707 5.009089 5.045398 5.081636 5.117803 5.153899 5.189925 5.225881 5.261768 5.297585 5.333333 5.369014 5.404626 5.440170 5.475648 5.511059 5.546403 5.581681 5.616894 5.652041 5.687123 5.722141 5.757095 5.791984 5.826810 5.861573 5.896273 5.930911 5.965486 6.000000 6.034452 6.068843 6.103173 6.137442 6.171652 6.205801 6.239891 6.273922 6.307893 6.341806 6.375661 6.409457 6.443196 6.476877 6.510501 6.544069 6.577579 6.611034 6.644432 6.677775 6.711062 6.744294 6.777471 6.810593 6.843661 6.876675 6.909635 6.942542 6.975395 7.008195 7.040942 7.073637 7.106280 7.138870 7.171409 7.203896 7.236331 7.268716 7.301050 7.333333 7.365566 7.397749 7.429882 7.461965 7.493999 7.525984 7.557919 7.589806 7.621645 7.653435 7.685177 7.716871 7.748518 7.780117 7.811669 7.843174 7.874632 7.906043 7.937408 7.968727 8.000000 8.031227 8.062409 8.093545 8.124636 8.155682 8.186683 8.217640 8.248552 8.279420 8.310244 8.341024 8.371761 8.402454 8.433104 8.463710 8.494274 8.524795 8.555274 8.585710 8.616104 8.646455 8.676765 8.707034 8.737260 8.767446 8.797590 8.827694 8.857756 8.887778 8.917759 8.947700 8.977601 9.007461 9.037282 9.067063 9.096805 9.126507 9.156170 9.185794 9.215379 9.244926 9.274433 9.303902 9.333333 9.362726 9.392081 9.421398 9.450677 9.479918 9.509122 9.538289 9.567419 9.596511 9.625567 9.654586 9.683569 9.712515 9.741424 9.770298 9.799135 9.827937 9.856703 9.885433 9.914128 9.942787 9.971411 10.000000 10.028554 10.057073 10.085557 10.114007 10.142422 10.170803 10.199150 10.227463 10.255741 10.283986 10.312197 10.340375 10.368518 10.396629 10.424706 10.452750 10.480761 10.508740 10.536685 10.564598 10.592478 10.620326 10.648141 10.675924 10.703675 10.731394 10.759081 10.786737 10.814360 10.841952 10.869513 10.897042 10.924541 10.952007 10.979443 11.006848 11.034223 11.061566 11.088879 11.116161 11.143413 11.170635 11.197826 11.224987 11.252119 11.279220 11.306291 11.333333 11.360346 11.387328 11.414282 11.441206 11.468100 11.494966 11.521803 11.548610 11.575389 11.602139 11.628860 11.655553 11.682217 11.708853 11.735461 11.762040 11.788592 11.815115 11.841610 11.868078 11.894517 11.920929 11.947314 11.973671 12.000000 12.026302 12.052577 12.078825 12.105045 12.131239 12.157406 12.183546 12.209659 12.235745 12.261805 12.287838 12.313845 12.339826 12.365780 12.391709 12.417611 12.443487 12.469337 12.495161 12.520959 12.546732 12.572479 12.598200 12.623896 12.649567 12.675212 12.700832 12.726427 12.751997 12.777541 12.803061 12.828556 12.854026 12.879471 12.904892 12.930287 12.955659 12.981006 13.006328 13.031627 13.056901 13.082150 13.107376 13.132578 13.157755 13.182909 13.208039 13.233145 13.258228 13.283286 13.308322 13.333333 13.358322 13.383287 13.408228 13.433147 13.458042 13.482914 13.507763 13.532589 13.557392 13.582172 13.606930 13.631665 13.656377 13.681066 13.705733 13.730378 13.755000 13.779599 13.804177 13.828732 13.853265 13.877776 13.902264 13.926731 13.951176 13.975599 14.000000 14.024379 14.048737 14.073073 14.097387 14.121680 14.145952 14.170202 14.194430 14.218638 14.242824 14.266989 14.291132 14.315255 14.339357 14.363437 14.387497 14.411536 14.435554 14.459551 14.483528 14.507484 14.531419 14.555334 14.579229 14.603102 14.626956 14.650789 14.674602 14.698395 14.722167 14.745920 14.769652 14.793364 14.817056 14.840729 14.864381 14.888014 14.911627 14.935220 14.958794 14.982347 15.005882 15.029397 15.052892 15.076368 15.099824 15.123261 15.146679 15.170078 15.193457 15.216817 15.240159 15.263481 15.286784 15.310068 15.333333 15.356580 15.379807 15.403016 15.426206 15.449378 15.472530 15.495664 15.518780 15.541877 15.564956 15.588016 15.611058 15.634081 15.657087 15.680074 15.703042 15.725993 15.748925 15.771840 15.794736 15.817615 15.840475 15.863318 15.886143 15.908950 15.931739 15.954510 15.977264 16.000000 16.022718 16.045419 16.068103 16.090769 16.113417 16.136048 16.158662 16.181258 16.203837 16.226399 16.248944 16.271471 16.293981 16.316475 16.338951 16.361410 16.383852 16.406277 16.428686 16.451077 16.473452 16.495810 16.518151 16.540475 16.562783 16.585074 16.607349 16.629607 16.651848 16.674073 16.696282 16.718474 16.740650 16.762809 16.784952 16.807079 16.829189 16.851284 16.873362 16.895424 16.917470 16.939500 16.961514 16.983512 17.005494 17.027460 17.049410 17.071345 17.093263 17.115166 17.137053 17.158924 17.180780 17.202620 17.224444 17.246253 17.268046 17.289824 17.311586 17.333333 17.355065 17.376781 17.398482 17.420167 17.441837 17.463492 17.485132 17.506756 17.528365 17.549960 17.571539 17.593103 17.614652 17.636186 17.657705 17.679209 17.700698 17.722173 17.743632 17.765077 17.786507 17.807922 17.829322 17.850708 17.872079 17.893436 17.914778 17.936105 17.957418 17.978716 18.000000 18.021269 18.042524 18.063765 18.084991 18.106203 18.127401 18.148584 18.169753 18.190908 18.212048 18.233175 18.254287 18.275386 18.296470 18.317540 18.338596 18.359638 18.380666 18.401681 18.422681 18.443667 18.464640 18.485599 18.506544 18.527475 18.548393 18.569296 18.590186 18.611063 18.631926 18.652775 18.673610 18.694432 18.715241 18.736036 18.756817 18.777586 18.798340 18.819081 18.839809 18.860524 18.881225 18.901913 18.922588 18.943249 18.963897 18.984532 19.005154 19.025763 19.046359 19.066941 19.087510 19.108067 19.128610 19.149141 19.169658 19.190162 19.210654 19.231133 19.251598 19.272051 19.292491 19.312919 19.333333 19.353735 19.374124 19.394501 19.414864 19.435215 19.455554 19.475879 19.496193 19.516493 19.536781 19.557057 19.577320 19.597571 19.617809 19.638035 19.658248 19.678449 19.698638 19.718814 19.738978 19.759130 19.779269 19.799396 19.819511 19.839614 19.859705 19.879783 19.899850 19.919904 19.939946 19.959976 19.979994
