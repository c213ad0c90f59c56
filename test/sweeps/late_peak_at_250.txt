1 48 34 -23 -51 -14 39 41 -8 -49 -26 29 48 5 -46 -36 18 52 18 -37 -43 6 49 29 -28 -48 -6 44 37 -17 -50 -18 37 46 -6 -48 -28 27 48 5 -43 -37 19 51 16 -40 -42 8 50 24 -32 -46 0 45 32 -23 -49 -11 42 39 -14 -49 -20 35 44 -5 -50 -28 29 48 2 -46 -32 23 51 11 -43 -39 13 50 18 -39 -43 8 47 24 -34 -47 2 49 30 -28 -48 -6 47 34 -22 -51 -11 42 41 -16 -51 -16 38 42 -13 -49 -22 36 43 -8 -48 -25 34 47 -2 -50 -28 28 48 3 -47 -32 27 49 4 -47 -33 25 49 8 -44 -35 22 50 10 -44 -38 21 51 12 -43 -38 20 51 13 -42 -41 16 50 15 -40 -39 17 51 15 -42 -40 18 50 14 -40 -39 14 51 15 -39 -40 16 52 15 -42 -38 16 52 14 -43 -39 18 50 12 -41 -40 19 50 12 -45 -37 20 49 9 -44 -33 23 49 7 -45 -33 28 47 4 -47 -30 30 48 0 -48 -27 33 45 -7 -48 -23 37 43 -13 -50 -18 41 42 -15 -49 -14 42 37 -20 -50 -9 46 35 -27 -46 -3 48 30 -31 -46 6 50 24 -38 -44 13 50 16 -41 -40 19 50 10 -46 -33 25 48 3 -48 -28 32 45 -6 -48 -19 39 42 -16 -49 -11 44 37 -23 -47 -3 50 28 -33 -45 10 51 19 -40 -40 20 50 7 -46 -32 29 49 -5 -49 -23 37 43 -14 -50 -12 43 34 -25 -48 1 49 25 -35 -43 12 49 14 -44 -35 26 47 1 -48 -25 35 44 -15 -51 -11 44 34 -27 -48 3 50 22 -39 -39 16 50 8 -45 -30 30 46 -8 -49 -20 42 36 -22 -48 0 48 25 -37 -42 15 49 11 -45 -33 31 44 -8 -50 -16 42 36 -26 -48 2 51 21 -40 -40 20 48 3 -47 -26 35 42 -16 -50 -9 45 31 -31 -44 11 49 11 -43 -33 29 45 -8 -50 -16 42 34 -27 -46 4 50 16 -41 -35 24 48 -2 -49 -19 39 37 -23 -47 4 49 18 -43 -38 25 48 -4 -48 -20 42 36 -25 -47 5 51 17 -42 -36 25 46 -5 -49 -14 46 34 -28 -47 9 52 13 -45 -31 30 44 -14 -52 -7 47 28 -35 -43 18 50 5 -47 -23 38 38 -23 -48 3 49 20 -41 -35 28 46 -10 -51 -11 45 29 -32 -43 18 50 5 -48 -25 40 38 -26 -48 5 48 14 -44 -30 33 45 -13 -52 -6 48 21 -38 -38 23 47 -7 -50 -13 45 29 -33 -43 18 50 0 -50 -20 41 36 -27 -46 9 49 8 -48 -24 38 40 -24 -48 3 50 13 -46 -29 35 41 -21 -48 1 51 14 -45 -29 32 41 -18 -50 0 49 16 -45 -33 34 42 -17 -51 1 48 16 -43 -32 31 42 -18 -48 0 49 15 -46 -30 33 42 -20 -49 1 50 12 -47 -28 35 40 -23 -47 7 52 9 -48 -24 38 37 -27 -44 13 48 3 -47 -18 44 33 -31 -42 19 49 -2 -50 -13 48 26 -39 -38 25 47 -13 -50 -3 49 18 -44 -29 34 40 -23 -48 8 51 8 -49 -20 42 35 -32 -44 20 49 -6 -50 -9 48 21 -42 -35 31 43 -20 -47 4 49 11 -46 -22 42 35 -32 -43 20 49 -6 -51 -8 48 21 -43 -34 32 42 -22 -47 8 49 4 -51 -18 43 30 -37 -39 27 45 -15 -48 4 50 11 -46 -21 40 33 -33 -41 23 47 -11 -50 -1 48 12 -47 -27 39 34 -33 -44 21 47 -7 -49 -3 49 13 -47 -25 40 34 -31 -41 24 46 -11 -50 -2 49 10 -47 -20 43 34 -34 -41 26 46 -15 -50 3 52 7 -48 -17 45 25 -38 -35 32 41 -23 -47 12 50 -2 -50 -9 49 19 -44 -29 39 36 -32 -40 23 47 -13 -52 4 50 5 -50 -14 46 25 -42 -35 34 40 -28 -44 19 47 -10 -50 1 52 10 -49 -19 45 27 -41 -32 33 40 -26 -43 18 49 -8 -48 -1 50 9 -50 -15 44 25 -43 -30 38 34 -32 -42 22 46 -17 -47 8 49 0 -49 -8 49 16 -47 -24 43 29 -39 -35 33 41 -27 -45 20 48 -13 -50 6 50 3 -51 -8 50 17 -46 -22 41 29 -37 -36 33 40 -29 -44 21 48 -17 -49 8 50 -3 -50 -2 50 8 -49 -16 48 20 -44 -27 41 31 -36 -36 32 40 -27 -43 23 45 -15 -48 10 49 -7 -50 1 48 5 -49 -11 49 15 -46 -24 43 27 -40 -29 38 33 -35 -40 32 42 -28 -42 21 46 -19 -49 14 48 -8 -50 5 49 0 -51 -3 50 9 -49 -11 47 16 -46 -21 43 24 -43 -29 41 30 -38 -35 37 36 -32 -39 30 41 -26 -43 21 45 -22 -45 18 47 -17 -51 10 49 -9 -48 5 50 -3 -50 -1 49 4 -49 -9 50 11 -50 -12 48 14 -46 -18 48 20 -46 -21 44 22 -42 -25 43 26 -40 -28 40 29 -39 -33 37 34 -37 -35 35 38 -34 -35 31 38 -30 -41 31 41 -29 -41 29 42 -26 -42 27 41 -26 -45 23 45 -22 -45 23 45 -21 -46 21 45 -19 -45 21 46 -20 -46 19 46 -19 -46 16 46 -16 -47 18 48 -16 -46 18 47 -18 -47 16 47 -16 -46 17 47 -18 -47 19 47 -18 -48 16 45 -18 -46 20 45 -20 -45 23 45 -22 -43 24 45 -23 -44 25 44 -26 -44 28 41 -29 -41 28 39 -30 -38 31 39 -34 -37 33 37 -36 -36 35 32 -38 -33 39 32 -41 -29 41 27 -43 -25 45 23 -45 -21 47 18 -47 -16 48 14 -49 -14 48 9 -51 -6 50 3 -50 0 50 -2 -50 6 48 -10 -47 13 50 -16 -46 19 47 -21 -43 25 42 -25 -41 32 38 -34 -35 37 33 -38 -32 39 28 -44 -23 46 20 -45 -16 48 12 -49 -7 49 3 -50 4 51 -6 -49 8 49 -13 -47 20 45 -23 -43 25 39 -30 -38 37 35 -39 -28 42 25 -44 -20 46 15 -50 -10 49 4 -52 2 51 -7 -49 11 45 -16 -45 22 44 -27 -38 34 36 -36 -31 41 25 -45 -20 47 13 -48 -7 48 2 -48 4 50 -10 -48 18 46 -23 -42 28 38 -36 -32 42 29 -46 -21 47 14 -50 -7 49 1 -50 8 46 -13 -48 21 44 -27 -42 34 34 -40 -29 42 22 -45 -15 48 5 -51 1 50 -8 -47 19 44 -24 -42 31 36 -38 -27 43 22 -46 -15 50 7 -50 3 51 -13 -47 20 44 -29 -38 36 34 -41 -24 44 15 -48 -9 50 -3 -49 12 47 -20 -44 29 39 -35 -30 44 22 -47 -16 50 3 -51 5 49 -16 -46 25 40 -33 -35 40 24 -45 -15 49 6 -51 5 48 -17 -47 26 41 -32 -34 42 26 -45 -15 50 4 -48 6 48 -18 -45 29 39 -37 -28 44 20 -46 -8 49 -3 -49 15 48 -23 -41 32 31 -40 -22 48 12 -50 1 50 -12 -48 22 41 -33 -32 40 21 -49 -11 51 -1 -50 14 48 -24 -39 36 31 -43 -20 50 5 -51 6 48 -18 -44 28 37 -37 -27 46 15 -50 -1 48 -11 -45 24 42 -35 -32 44 19 -48 -4 50 -8 -47 24 41 -36 -30 43 19 -49 -8 51 -8 -47 20 43 -33 -34 43 20 -48 -8 49 -8 -46 22 40 -37 -29 43 17 -48 -3 52 -11 -47 26 38 -37 -29 44 13 -51 -1 50 -16 -45 30 36 -40 -21 48 9 -50 8 49 -25 -40 34 30 -44 -17 48 0 -47 15 44 -31 -35 42 23 -48 -5 50 -9 -46 27 38 -37 -25 46 11 -52 7 47 -24 -38 37 27 -47 -12 50 -5 -49 23 41 -35 -30 44 14 -51 4 48 -20 -41 35 29 -45 -13 52 -3 -50 24 41 -37 -28 46 12 -50 6 49 -22 -39 39 27 -46 -8 50 -9 -47 27 36 -39 -22 49 4 -50 15 44 -31 -33 44 17 -50 1 50 -21 -41 35 28 -46 -10 48 -8 -47 26 35 -42 -20 48 0 -49 17 40 -34 -29 45 9 -51 8 46 -28 -34 42 20 -48 0 47 -19 -40 36 26 -48 -9 50 -14 -43 33 32 -44 -15 51 -6 -49 25 37 -41 -19 49 1 -49 22 41 -36 -25 48 7 -50 16 43 -36 -29 46 8 -49 12 44 -32 -31 46 13 -51 10 45 -31 -33 45 15 -47 8 44 -27 -34 43 16 -50 7 46 -27 -33 42 14 -49 7 46 -29 -34 44 15 -49 9 44 -29 -33 42 14 -50 9 46 -29 -31 44 11 -48 11 45 -32 -28 47 8 -50 16 43 -35 -26 48 4 -49 20 40 -38 -22 49 0 -49 23 37 -42 -16 50 -6 -48 27 33 -44 -11 50 -12 -46 35 29 -47 -4 49 -19 -40 39 21 -51 4 48 -27 -34 46 11 -50 14 44 -34 -26 48 2 -48 21 39 -40 -18 48 -9 -47 32 30 -44 -5 48 -19 -40 41 21 -49 5 49 -31 -31 45 7 -49 17 41 -39 -20 50 -5 -45 29 31 -45 -7 49 -19 -38 41 19 -49 10 45 -32 -30 47 4 -50 23 36 -43 -12 52 -14 -42 38 24 -49 5 45 -29 -32 46 5 -48 23 38 -42 -17 48 -13 -42 37 22 -50 5 49 -30 -30 47 4 -49 22 37 -43 -11 49 -16 -39 39 19 -51 8 45 -36 -25 48 -4 -47 30 30 -46 -2 49 -25 -33 46 8 -51 20 38 -43 -14 49 -16 -40 40 17 -50 11 43 -36 -21 49 -8 -44 34 25 -49 5 43 -33 -30 47 -1 -48 28 31 -46 -2 49 -27 -32 47 4 -47 25 35 -48 -6 49 -22 -34 45 9 -50 21 37 -45 -10 48 -22 -37 45 9 -49 19 36 -45 -9 51 -23 -37 45 9 -48 23 36 -46 -9 51 -23 -37 44 9 -49 22 34 -45 -5 50 -25 -32 45 3 -50 27 31 -47 -2 48 -29 -27 46 -5 -48 33 27 -48 6 45 -35 -23 49 -6 -44 38 19 -49 14 42 -39 -15 49 -19 -38 42 10 -49 24 35 -46 -4 48 -28 -30 48 -2 -47 34 24 -51 7 44 -39 -18 51 -15 -39 42 11 -49 20 35 -45 -4 49 -29 -30 50 -4 -46 35 21 -50 11 41 -41 -13 50 -20 -36 46 4 -47 29 29 -49 5 45 -37 -20 51 -16 -40 43 11 -47 24 31 -47 1 44 -33 -22 50 -12 -41 41 12 -50 24 32 -47 0 46 -34 -23 50 -13 -42 42 10 -49 24 32 -46 0 44 -36 -21 49 -17 -39 43 7 -49 28 28 -48 7 43 -38 -17 50 -22 -33 46 -1 -46 33 21 -49 13 39 -43 -8 49 -30 -27 47 -8 -41 40 12 -51 25 31 -49 5 44 -39 -17 51 -21 -33 48 -1 -46 33 18 -51 18 36 -47 -1 49 -35 -20 51 -18 -36 46 1 -47 34 21 -49 18 35 -46 -1 46 -34 -20 51 -21 -35 47 1 -47 36 18 -50 21 33 -46 3 43 -38 -16 49 -23 -32 48 -6 -43 39 12 -51 27 28 -49 11 40 -46 -8 48 -32 -24 49 -16 -37 45 0 -45 36 17 -50 23 31 -49 6 42 -39 -9 49 -30 -26 50 -17 -36 45 -1 -44 36 16 -50 23 30 -50 10 40 -41 -6 49 -34 -20 51 -20 -33 49 -6 -43 42 6 -50 32 22 -50 17 34 -46 4 42 -41 -9 48 -32 -23 50 -18 -36 46 -5 -43 43 10 -47 33 23 -49 21 32 -49 9 40 -43 -5 47 -35 -18 49 -25 -29 52 -14 -36 44 0 -45 39 12 -50 29 23 -51 19 33 -49 7 42 -44 -4 46 -37 -15 50 -26 -26 50 -18 -34 46 -8 -42 46 6 -45 36 13 -49 29 24 -48 21 32 -49 9 40 -44 -1 45 -36 -12 48 -30 -20 49 -24 -30 47 -16 -36 46 -5 -43 42 5 -46 38 14 -50 32 22 -50 23 29 -50 16 35 -48 7 42 -44 0 45 -37 -9 48 -34 -17 48 -27 -24 51 -19 -31 49 -14 -36 46 -7 -40 45 2 -45 42 8 -46 35 16 -49 31 23 -50 25 29 -48 17 34 -49 12 36 -45 6 42 -46 -1 45 -41 -8 47 -38 -11 47 -32 -19 48 -28 -22 50 -25 -27 49 -19 -33 48 -16 -35 46 -9 -40 45 -5 -41 44 0 -44 42 3 -44 40 10 -46 38 13 -47 35 13 -49 31 18 -52 29 21 -50 25 26 -51 23 28 -50 20 31 -52 15 33 -49 15 35 -49 13 37 -47 9 38 -47 7 40 -45 5 41 -44 2 41 -44 1 42 -45 -1 45 -41 -2 44 -42 -2 45 -41 -4 47 -40 -5 45 -39 -6 47 -39 -7 47 -41 -9 48 -40 -9 49 -38 -8 47 -37 -9 46 -38 -7 45 -38 -9 47 -38 -8 45 -39 -8 46 -38 -7 46 -40 -6 47 -42 -6 45 -40 -4 45 -40 -2 45 -43 0 44 -44 2 43 -45 3 44 -46 4 40 -46 7 39 -47 10 39 -50 12 36 -48 14 34 -49 16 31 -49 20 29 -49 23 26 -51 25 24 -49 27 22 -50 31 18 -49 34 14 -47 36 8 -48 40 5 -45 42 0 -43 44 -3 -40 48 -6 -38 49 -13 -34 50 -18 -31 51 -22 -24 51 -27 -22 50 -33 -15 49 -36 -11 48 -40 -4 43 -41 1 42 -46 6 39 -49 13 34 -50 20 28 -49 25 24 -50 30 17 -47 37 8 -48 42 3 -44 44 -5 -41 46 -13 -33 49 -22 -28 50 -27 -23 49 -33 -14 49 -37 -6 43 -44 3 41 -47 11 35 -48 20 27 -51 27 19 -50 35 12 -48 41 1 -44 44 -8 -38 49 -17 -30 50 -26 -21 48 -34 -11 47 -40 0 42 -44 8 36 -50 18 30 -50 27 20 -48 36 9 -46 43 -2 -39 47 -12 -33 50 -24 -24 49 -33 -13 46 -39 0 43 -46 10 33 -49 21 25 -50 32 15 -47 40 2 -42 44 -12 -34 49 -22 -22 49 -34 -11 46 -43 2 39 -46 15 31 -50 27 18 -48 38 6 -43 44 -8 -36 49 -20 -24 50 -34 -12 46 -41 1 40 -48 18 29 -51 30 14 -47 40 0 -41 48 -12 -30 50 -28 -20 47 -41 -4 43 -45 13 31 -49 30 18 -47 40 2 -42 46 -13 -31 49 -27 -17 48 -39 0 42 -46 15 29 -52 31 16 -48 43 -3 -38 46 -21 -25 50 -34 -8 45 -45 8 34 -50 27 19 -49 40 3 -41 47 -14 -29 51 -30 -12 45 -44 7 34 -48 23 19 -48 38 1 -40 46 -17 -29 52 -32 -11 45 -45 8 33 -52 28 17 -46 40 -4 -39 48 -21 -20 50 -37 -4 40 -49 18 28 -50 33 8 -44 45 -15 -32 51 -32 -11 46 -44 12 33 -49 28 13 -47 41 -9 -35 50 -27 -18 47 -43 5 35 -50 27 18 -47 41 -6 -34 51 -27 -17 48 -42 5 36 -48 26 18 -47 42 -6 -34 48 -26 -16 47 -44 5 33 -49 28 14 -47 42 -10 -32 49 -30 -12 45 -46 14 29 -50 34 7 -43 47 -17 -23 48 -37 -3 42 -47 23 22 -48 40 -2 -37 49 -26 -14 47 -45 10 30 -49 34 10 -42 48 -18 -25 50 -40 2 39 -51 26 17 -47 43 -8 -31 51 -33 -8 41 -46 21 23 -48 41 -2 -35 50 -28 -13 45 -47 12 26 -51 37 2 -38 48 -25 -18 47 -44 13 29 -50 35 6 -40 49 -25 -18 49 -42 11 30 -51 35 3 -38 48 -25 -16 47 -45 10 28 -48 36 1 -38 51 -26 -14 45 -47 15 26 -49 37 -4 -35 51 -30 -11 44 -48 20 20 -47 44 -9 -32 51 -36 -4 40 -48 26 13 -45 46 -16 -22 49 -41 7 31 -51 36 4 -39 50 -28 -11 43 -47 18 23 -48 42 -9 -29 49 -39 1 36 -49 32 10 -42 49 -23 -18 46 -46 15 24 -50 41 -7 -31 51 -38 0 37 -50 32 8 -41 50 -25 -17 45 -47 18 21 -48 44 -14 -26 49 -41 5 33 -47 34 0 -36 49 -31 -7 41 -49 26 11 -45 48 -20 -16 46 -45 18 22 -48 44 -13 -26 49 -43 7 30 -50 39 -4 -33 51 -36 0 36 -50 33 4 -39 50 -30 -6 42 -48 27 9 -44 48 -25 -12 44 -48 22 16 -43 47 -19 -17 45 -46 20 20 -48 46 -17 -22 47 -44 17 21 -48 45 -15 -23 47 -45 14 23 -48 46 -14 -24 48 -43 13 25 -49 43 -14 -24 47 -44 14 22 -48 42 -15 -22 46 -43 14 22 -48 47 -17 -22 47 -46 18 21 -46 45 -19 -19 46 -47 20 16 -45 46 -22 -15 43 -47 25 12 -43 49 -27 -9 41 -51 31 5 -39 49 -33 -3 36 -50 36 0 -35 51 -38 6 30 -48 42 -11 -29 50 -44 14 21 -47 46 -19 -17 45 -47 24 13 -43 48 -27 -7 41 -50 32 2 -36 51 -36 4 31 -51 42 -10 -25 47 -44 17 19 -45 49 -22 -13 45 -50 30 4 -38 50 -36 2 32 -50 39 -10 -28 47 -45 18 20 -46 47 -25 -11 40 -51 29 4 -34 52 -39 6 28 -49 44 -16 -19 44 -48 26 11 -41 52 -33 1 33 -49 41 -11 -24 48 -46 20 15 -42 51 -30 -5 37 -49 39 -7 -30 49 -45 17 17 -45 48 -28 -6 35 -49 38 -7 -30 47 -45 18 17 -44 49 -30 -4 35 -49 40 -11 -26 47 -46 24 12 -42 50 -35 2 33 -50 43 -12 -21 47 -46 27 7 -39 50 -39 9 25 -46 47 -21 -12 40 -50 34 -4 -31 48 -44 20 16 -44 51 -31 1 32 -49 43 -18 -17 45 -48 31 2 -35 51 -42 14 20 -46 48 -29 -3 32 -49 43 -16 -17 45 -49 31 3 -33 49 -42 15 20 -45 49 -33 1 31 -48 44 -19 -13 41 -50 35 -3 -28 49 -47 23 11 -39 50 -40 10 23 -44 47 -30 -2 37 -50 40 -17 -17 43 -48 35 -3 -29 49 -44 24 9 -37 50 -40 12 22 -43 50 -31 0 29 -49 46 -23 -11 38 -50 37 -11 -21 45 -48 31 -1 -31 49 -46 23 8 -38 48 -41 12 19 -41 49 -35 5 27 -46 47 -28 -3 34 -50 45 -19 -14 39 -50 39 -14 -18 44 -49 35 -6 -25 46 -47 29 3 -31 49 -44 22 9 -38 50 -40 18 14 -39 50 -38 11 21 -44 51 -35 6 25 -47 49 -30 3 30 -48 48 -26 -4 31 -49 45 -23 -6 36 -48 43 -20 -13 38 -50 43 -17 -14 40 -50 38 -15 -17 41 -51 38 -12 -20 42 -50 37 -10 -20 41 -50 35 -11 -22 44 -50 35 -9 -21 46 -48 34 -7 -23 45 -49 35 -8 -24 44 -47 36 -8 -24 45 -48 37 -9 -24 44 -49 36 -10 -19 42 -49 37 -11 -18 41 -50 38 -14 -18 42 -47 41 -16 -16 40 -49 45 -20 -13 36 -51 45 -21 -9 36 -49 45 -24 -4 32 -47 48 -29 -1 28 -48 46 -31 6 22 -45 48 -36 10 21 -42 51 -39 16 15 -38 49 -42 21 9 -33 48 -45 26 1 -30 48 -48 33 -8 -23 45 -52 37 -14 -16 40 -49 42 -22 -10 33 -49 47 -29 1 27 -45 50 -35 9 21 -42 50 -41 19 11 -37 50 -46 29 0 -27 47 -48 35 -9 -19 40 -51 41 -19 -7 32 -49 47 -30 3 24 -43 50 -40 16 13 -38 50 -46 29 -1 -29 48 -49 36 -11 -17 38 -48 44 -24 -3 30 -48 48 -37 12 18 -40 48 -45 24 4 -30 47 -50 37 -11 -15 40 -51 44 -26 0 28 -46 51 -37 15 12 -37 51 -46 30 -1 -23 42 -50 41 -20 -7 32 -47 49 -34 8 20 -40 50 -45 25 0 -27 43 -50 39 -17 -10 33 -49 48 -34 7 19 -40 49 -46 27 -2 -25 45 -49 43 -22 -6 30 -48 48 -37 14 12 -36 49 -48 32 -7 -19 40 -51 46 -27 1 22 -43 51 -42 25 1 -30 44 -50 41 -21 -7 31 -46 48 -38 16 10 -34 48 -48 37 -14 -10 37 -50 49 -35 10 17 -40 48 -47 31 -8 -17 38 -48 47 -31 9 17 -39 51 -46 33 -5 -19 39 -49 45 -32 6 18 -39 51 -44 32 -9 -17 39 -49 49 -32 9 13 -37 50 -46 34 -12 -13 35 -49 48 -34 16 11 -32 47 -50 39 -17 -9 32 -48 49 -40 23 6 -27 44 -50 43 -27 1 23 -41 50 -46 30 -7 -17 38 -49 49 -35 14 11 -33 46 -48 40 -19 -7 28 -45 51 -45 26 -2 -23 41 -51 47 -31 9 13 -36 47 -49 39 -19 -5 27 -45 48 -42 26 -5 -18 40 -50 49 -32 14 9 -32 48 -50 41 -22 -1 22 -43 49 -47 34 -14 -11 32 -45 49 -41 22 -2 -22 43 -51 47 -34 13 11 -31 47 -52 41 -24 5 18 -39 49 -49 36 -19 -7 30 -44 50 -45 30 -9 -14 35 -48 49 -40 24 -2 -23 40 -49 48 -38 18 6 -27 44 -50 45 -32 12 11 -32 48 -51 43 -28 7 16 -35 46 -49 42 -25 5 18 -38 49 -49 38 -23 -1 21 -39 50 -48 38 -19 -3 25 -42 49 -48 35 -17 -6 27 -42 48 -48 34 -16 -4 26 -42 49 -47 36 -16 -6 28 -41 52 -49 34 -18 -6 27 -42 49 -48 36 -18 -3 24 -42 48 -50 38 -21 -1 22 -40 50 -49 40 -24 4 17 -37 46 -49 42 -29 8 13 -32 46 -51 44 -31 12 8 -26 42 -51 48 -37 18 2 -23 40 -48 48 -40 26 -6 -17 35 -46 49 -45 32 -13 -6 29 -43 50 -49 38 -21 1 18 -36 49 -49 43 -29 11 9 -28 43 -50 48 -38 23 -4 -18 37 -48 50 -45 30 -12 -6 28 -40 50 -49 41 -25 6 15 -33 45 -49 48 -36 19 1 -18 37 -46 49 -44 32 -15 -6 25 -39 49 -51 43 -26 8 9 -29 41 -50 49 -38 26 -7 -13 32 -43 49 -49 38 -22 5 15 -31 44 -50 48 -39 22 -3 -16 31 -46 50 -48 39 -21 3 16 -33 44 -49 49 -40 22 -4 -13 32 -43 49 -49 39 -25 8 10 -31 43 -50 49 -43 28 -12 -8 26 -40 48 -50 44 -32 16 2 -21 36 -47 50 -48 37 -20 3 14 -31 44 -49 49 -39 26 -10 -9 26 -39 49 -49 45 -34 19 0 -18 36 -44 47 -48 40 -28 10 8 -26 40 -49 51 -47 34 -20 1 16 -30 44 -51 50 -43 31 -14 -5 20 -37 47 -49 47 -40 24 -9 -7 24 -38 47 -51 47 -37 25 -7 -11 28 -39 48 -49 47 -36 23 -5 -13 27 -42 51 -52 46 -35 21 -6 -11 27 -40 48 -51 46 -36 23 -5 -11 27 -41 48 -51 47 -39 26 -9 -6 23 -38 47 -48 48 -41 28 -15 -6 23 -36 44 -49 50 -43 32 -17 4 15 -31 40 -48 51 -46 37 -24 9 8 -23 37 -45 49 -48 41 -31 17 -3 -12 29 -40 47 -50 48 -40 26 -10 -5 21 -34 43 -50 50 -45 35 -22 7 9 -23 37 -46 49 -49 41 -35 20 -4 -10 26 -40 47 -49 48 -42 31 -20 4 12 -25 38 -46 50 -48 42 -33 21 -4 -11 25 -37 46 -49 49 -44 35 -22 8 8 -22 35 -47 47 -51 45 -38 27 -13 -4 17 -31 41 -47 50 -47 42 -32 17 -5 -12 25 -36 45 -48 49 -45 38 -26 12 1 -17 30 -42 47 -49 49 -42 34 -21 9 7 -21 33 -42 48 -51 48 -43 33 -21 6 8 -22 35 -43 48 -51 46 -41 31 -18 7 7 -23 33 -42 48 -48 48 -43 33 -21 9 6 -20 32 -41 48 -50 51 -45 35 -26 13 0 -15 26 -37 45 -51 51 -47 39 -30 18 -5 -8 20 -30 43 -47 48 -48 44 -35 26 -15 0 10 -26 37 -41 49 -51 48 -43 35 -27 12 0 -13 25 -36 44 -46 52 -49 42 -35 25 -12 -1 13 -25 35 -42 47 -50 48 -44 37 -29 14 -4 -8 23 -32 40 -46 49 -51 47 -40 30 -21 10 4 -16 25 -36 45 -48 49 -49 45 -38 26 -17 6 10 -20 30 -39 45 -50 49 -48 45 -36 27 -16 3 10 -18 31 -39 45 -51 50 -47 44 -38 27 -18 8 5 -17 29 -37 41 -48 50 -49 47 -41 32 -22 12 -1 -10 23 -33 39 -46 48 -51 51 -44 38 -28 20 -9 -1 13 -25 34 -41 47 -50 48 -46 45 -37 30 -20 10 1 -13 23 -32 39 -46 49 -51 49 -46 40 -33 22 -13 3 6 -18 29 -36 43 -48 52 -51 49 -44 38 -29 21 -9 -1 11 -20 29 -36 43 -48 49 -49 47 -45 37 -29 22 -13 1 8 -17 26 -35 43 -46 50 -50 49 -45 39 -32 26 -15 7 2 -12 21 -31 38 -43 49 -49 49 -48 45 -40 33 -23 15 -6 -1 15 -22 28 -37 43 -47 50 -50 48 -45 41 -37 28 -19 13 -2 -8 19 -26 32 -38 44 -48 52 -51 50 -46 41 -34 29 -20 11 -2 -6 15 -24 32 -40 42 -47 50 -50 48 -46 43 -36 31 -25 16 -8 -2 9 -18 27 -34 39 -44 47 -48 48 -51 48 -43 39 -32 25 -18 8 -2 -8 17 -23 30 -36 42 -45 49 -49 49 -47 47 -43 36 -32 23 -17 9 -2 -7 16 -24 30 -34 41 -44 46 -50 50 -50 48 -45 40 -37 31 -24 16 -8 0 7 -15 22 -29 33 -42 45 -46 49 -50 50 -51 46 -44 39 -34 26 -20 15 -5 1 7 -15 22
0.00000 0.04991 0.09963 0.14917 0.19852 0.24770 0.29670 0.34552 0.39417 0.44265 0.49096 0.53910 0.58708 0.63488 0.68253 0.73002 0.77734 0.82451 0.87152 0.91837 0.96507 1.01162 1.05802 1.10427 1.15037 1.19633 1.24214 1.28781 1.33333 1.37872 1.42396 1.46907 1.51404 1.55887 1.60357 1.64814 1.69257 1.73687 1.78105 1.82509 1.86901 1.91280 1.95646 2.00000 2.04342 2.08671 2.12988 2.17294 2.21587 2.25869 2.30139 2.34397 2.38643 2.42879 2.47103 2.51315 2.55517 2.59707 2.63886 2.68055 2.72213 2.76360 2.80496 2.84621 2.88737 2.92841 2.96936 3.01020 3.05094 3.09158 3.13212 3.17256 3.21290 3.25314 3.29329 3.33333 3.37329 3.41314 3.45290 3.49257 3.53215 3.57163 3.61102 3.65032 3.68953 3.72865 3.76767 3.80661 3.84546 3.88423 3.92291 3.96150 4.00000 4.03842 4.07675 4.11500 4.15317 4.19125 4.22925 4.26717 4.30501 4.34276 4.38044 4.41804 4.45555 4.49299 4.53035 4.56763 4.60483 4.64196 4.67901 4.71598 4.75288 4.78970 4.82645 4.86313 4.89973 4.93625 4.97271 5.00909 5.04540 5.08164 5.11780 5.15390 5.18993 5.22588 5.26177 5.29758 5.33333 5.36901 5.40463 5.44017 5.47565 5.51106 5.54640 5.58168 5.61689 5.65204 5.68712 5.72214 5.75709 5.79198 5.82681 5.86157 5.89627 5.93091 5.96549 6.00000 6.03445 6.06884 6.10317 6.13744 6.17165 6.20580 6.23989 6.27392 6.30789 6.34181 6.37566 6.40946 6.44320 6.47688 6.51050 6.54407 6.57758 6.61103 6.64443 6.67777 6.71106 6.74429 6.77747 6.81059 6.84366 6.87668 6.90964 6.94254 6.97539 7.00820 7.04094 7.07364 7.10628 7.13887 7.17141 7.20390 7.23633 7.26872 7.30105 7.33333 7.36557 7.39775 7.42988 7.46197 7.49400 7.52598 7.55792 7.58981 7.62164 7.65343 7.68518 7.71687 7.74852 7.78012 7.81167 7.84317 7.87463 7.90604 7.93741 7.96873 8.00000 8.03123 8.06241 8.09354 8.12464 8.15568 8.18668 8.21764 8.24855 8.27942 8.31024 8.34102 8.37176 8.40245 8.43310 8.46371 8.49427 8.52480 8.55527 8.58571 8.61610 8.64646 8.67677 8.70703 8.73726 8.76745 8.79759 8.82769 8.85776 8.88778 8.91776 8.94770 8.97760 9.00746 9.03728 9.06706 9.09681 9.12651 9.15617 9.18579 9.21538 9.24493 9.27443 9.30390 9.33333 9.36273 9.39208 9.42140 9.45068 9.47992 9.50912 9.53829 9.56742 9.59651 9.62557 9.65459 9.68357 9.71251 9.74142 9.77030 9.79914 9.82794 9.85670 9.88543 9.91413 9.94279 9.97141 10.00000 10.02855 10.05707 10.08556 10.11401 10.14242 10.17080 10.19915 10.22746 10.25574 10.28399 10.31220 10.34037 10.36852 10.39663 10.42471 10.45275 10.48076 10.50874 10.53669 10.56460 10.59248 10.62033 10.64814 10.67592 10.70368 10.73139 10.75908 10.78674 10.81436 10.84195 10.86951 10.89704 10.92454 10.95201 10.97944 11.00685 11.03422 11.06157 11.08888 11.11616 11.14341 11.17063 11.19783 11.22499 11.25212 11.27922 11.30629 11.33333 11.36035 11.38733 11.41428 11.44121 11.46810 11.49497 11.52180 11.54861 11.57539 11.60214 11.62886 11.65555 11.68222 11.70885 11.73546 11.76204 11.78859 11.81511 11.84161 11.86808 11.89452 11.92093 11.94731 11.97367 12.00000 12.02630 12.05258 12.07882 12.10505 12.13124 12.15741 12.18355 12.20966 12.23575 12.26181 12.28784 12.31385 12.33983 12.36578 12.39171 12.41761 12.44349 12.46934 12.49516 12.52096 12.54673 12.57248 12.59820 12.62390 12.64957 12.67521 12.70083 12.72643 12.75200 12.77754 12.80306 12.82856 12.85403 12.87947 12.90489 12.93029 12.95566 12.98101 13.00633 13.03163 13.05690 13.08215 13.10738 13.13258 13.15776 13.18291 13.20804 13.23315 13.25823 13.28329 13.30832 13.33333 13.35832 13.38329 13.40823 13.43315 13.45804 13.48291 13.50776 13.53259 13.55739 13.58217 13.60693 13.63166 13.65638 13.68107 13.70573 13.73038 13.75500 13.77960 13.80418 13.82873 13.85326 13.87778 13.90226 13.92673 13.95118 13.97560 14.00000 14.02438 14.04874 14.07307 14.09739 14.12168 14.14595 14.17020 14.19443 14.21864 14.24282 14.26699 14.29113 14.31526 14.33936 14.36344 14.38750 14.41154 14.43555 14.45955 14.48353 14.50748 14.53142 14.55533 14.57923 14.60310 14.62696 14.65079 14.67460 14.69839 14.72217 14.74592 14.76965 14.79336 14.81706 14.84073 14.86438 14.88801 14.91163 14.93522 14.95879 14.98235 15.00588 15.02940 15.05289 15.07637 15.09982 15.12326 15.14668 15.17008 15.19346 15.21682 15.24016 15.26348 15.28678 15.31007 15.33333 15.35658 15.37981 15.40302 15.42621 15.44938 15.47253 15.49566 15.51878 15.54188 15.56496 15.58802 15.61106 15.63408 15.65709 15.68007 15.70304 15.72599 15.74893 15.77184 15.79474 15.81761 15.84048 15.86332 15.88614 15.90895 15.93174 15.95451 15.97726 16.00000 16.02272 16.04542 16.06810 16.09077 16.11342 16.13605 16.15866 16.18126 16.20384 16.22640 16.24894 16.27147 16.29398 16.31647 16.33895 16.36141 16.38385 16.40628 16.42869 16.45108 16.47345 16.49581 16.51815 16.54048 16.56278 16.58507 16.60735 16.62961 16.65185 16.67407 16.69628 16.71847 16.74065 16.76281 16.78495 16.80708 16.82919 16.85128 16.87336 16.89542 16.91747 16.93950 16.96151 16.98351 17.00549 17.02746 17.04941 17.07134 17.09326 17.11517 17.13705 17.15892 17.18078 17.20262 17.22444 17.24625 17.26805 17.28982 17.31159 17.33333 17.35506 17.37678 17.39848 17.42017 17.44184 17.46349 17.48513 17.50676 17.52837 17.54996 17.57154 17.59310 17.61465 17.63619 17.65770 17.67921 17.70070 17.72217 17.74363 17.76508 17.78651 17.80792 17.82932 17.85071 17.87208 17.89344 17.91478 17.93611 17.95742 17.97872 18.00000 18.02127 18.04252 18.06376 18.08499 18.10620 18.12740 18.14858 18.16975 18.19091 18.21205 18.23317 18.25429 18.27539 18.29647 18.31754 18.33860 18.35964 18.38067 18.40168 18.42268 18.44367 18.46464 18.48560 18.50654 18.52748 18.54839 18.56930 18.59019 18.61106 18.63193 18.65277 18.67361 18.69443 18.71524 18.73604 18.75682 18.77759 18.79834 18.81908 18.83981 18.86052 18.88123 18.90191 18.92259 18.94325 18.96390 18.98453 19.00515 19.02576 19.04636 19.06694 19.08751 19.10807 19.12861 19.14914 19.16966 19.19016 19.21065 19.23113 19.25160 19.27205 19.29249 19.31292 19.33333 19.35374 19.37412 19.39450 19.41486 19.43522 19.45555 19.47588 19.49619 19.51649 19.53678 19.55706 19.57732 19.59757 19.61781 19.63803 19.65825 19.67845 19.69864 19.71881 19.73898 19.75913 19.77927 19.79940 19.81951 19.83961 19.85970 19.87978 19.89985 19.91990 19.93995 19.95998 19.97999
