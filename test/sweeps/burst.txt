1 33 39 18 -12 -25 -14 14 35 26 -4 -36 -42 -20 10 28 17 -9 -30 -22 10 38 43 17 -16 -31 -20 7 25 19 -11 -37 -39 -12 21 38 25 -5 -24 -18 12 35 35 7 -27 -43 -26 4 26 18 -8 -29 -27 -2 31 43 26 -7 -28 -23 5 27 23 -6 -35 -42 -23 13 33 26 -2 -23 -19 7 35 39 14 -20 -42 -29 1 22 20 -7 -34 -33 -8 27 43 30 -3 -26 -21 2 29 26 1 -33 -45 -26 10 31 24 -2 -26 -22 4 35 40 19 -17 -37 -27 1 24 21 -6 -35 -36 -12 24 43 28 -3 -24 -19 7 30 31 3 -32 -43 -25 9 29 22 -6 -29 -24 7 37 43 19 -15 -32 -22 4 25 17 -12 -37 -38 -9 25 40 25 -7 -26 -15 15 35 29 0 -31 -43 -21 10 28 16 -12 -29 -23 9 40 41 18 -17 -32 -17 12 28 15 -15 -43 -37 -7 28 34 16 -14 -26 -9 21 41 28 -5 -34 -38 -15 17 25 9 -22 -35 -18 17 43 37 8 -21 -28 -8 22 29 10 -26 -47 -32 2 31 31 6 -20 -25 -1 29 42 22 -14 -36 -30 -4 24 21 -4 -31 -35 -10 27 43 29 -5 -26 -19 7 29 27 -2 -34 -43 -21 11 32 19 -9 -26 -19 12 39 39 12 -22 -35 -18 12 26 12 -19 -40 -29 5 35 36 16 -15 -26 -7 24 37 19 -17 -42 -36 -6 22 26 3 -23 -27 -7 29 44 29 -4 -29 -27 -1 23 22 -4 -35 -40 -16 19 39 26 -5 -26 -16 12 36 33 1 -30 -41 -21 11 28 11 -17 -34 -20 13 41 39 10 -20 -29 -10 21 27 8 -25 -43 -31 3 32 31 5 -24 -23 1 33 41 18 -20 -39 -29 2 24 17 -8 -33 -33 1 32 42 21 -12 -28 -15 13 32 19 -14 -42 -40 -9 24 30 9 -18 -27 -6 26 42 27 -8 -35 -31 -3 22 22 -5 -34 -36 -11 25 41 27 -6 -27 -18 11 34 27 -7 -38 -43 -15 19 28 12 -16 -29 -12 20 44 35 1 -29 -32 -7 19 23 0 -32 -42 -17 17 40 28 -2 -24 -18 12 35 31 -1 -36 -43 -18 15 29 14 -17 -32 -18 19 45 37 4 -26 -31 -6 21 24 1 -31 -43 -22 14 37 27 -2 -23 -17 12 37 33 3 -31 -40 -17 14 26 9 -21 -36 -19 18 42 36 5 -25 -25 -1 27 28 -2 -32 -44 -24 14 34 21 -8 -26 -14 17 42 36 -1 -32 -37 -16 17 26 3 -27 -39 -17 20 42 31 0 -25 -20 7 29 26 -4 -37 -43 -17 17 30 14 -14 -30 -11 22 44 32 -3 -35 -32 -5 21 22 -4 -34 -40 -12 23 42 24 -8 -25 -15 14 36 24 -12 -41 -40 -11 20 29 4 -23 -31 -4 29 44 27 -10 -35 -24 6 27 17 -14 -40 -38 -4 29 38 14 -16 -28 -4 27 38 17 -21 -42 -31 2 25 21 -8 -33 -27 5 38 43 16 -19 -32 -11 20 29 9 -26 -43 -28 7 34 31 -1 -26 -17 11 37 36 4 -29 -40 -18 14 25 8 -25 -36 -18 20 43 32 0 -25 -21 5 31 25 -6 -39 -43 -13 21 32 13 -17 -27 -8 26 44 26 -12 -38 -28 1 23 20 -11 -36 -32 0 33 41 16 -16 -26 -7 24 34 11 -27 -47 -31 6 29 22 -10 -30 -19 11 41 37 8 -27 -34 -10 19 26 2 -31 -41 -17 21 41 24 -6 -26 -14 17 38 26 -10 -40 -39 -9 22 23 -1 -29 -31 -2 34 44 23 -15 -33 -17 13 28 11 -24 -45 -29 7 37 30 2 -24 -22 9 36 35 6 -31 -39 -16 14 27 6 -25 -36 -14 28 46 30 -7 -29 -21 11 31 19 -16 -43 -38 -4 29 32 6 -23 -23 5 36 39 13 -23 -39 -20 11 27 9 -26 -39 -21 17 42 35 0 -25 -22 7 32 25 -10 -40 -40 -11 23 30 8 -21 -27 -1 33 44 20 -19 -35 -23 10 28 12 -23 -41 -23 13 37 34 4 -25 -19 7 36 28 -4 -37 -44 -15 21 27 5 -25 -28 -3 32 46 23 -15 -34 -19 12 27 11 -24 -45 -27 10 37 30 0 -24 -18 12 37 32 -3 -36 -41 -11 22 26 1 -28 -33 -3 36 43 20 -14 -32 -15 16 31 9 -27 -47 -27 10 36 28 -5 -28 -17 18 43 30 -6 -37 -35 -7 23 23 -6 -34 -32 1 37 42 17 -18 -29 -7 23 31 6 -34 -47 -23 14 34 17 -13 -31 -11 26 45 30 -10 -38 -30 0 27 18 -16 -38 -31 7 38 36 8 -24 -22 3 32 30 -2 -38 -42 -15 20 30 10 -23 -29 -1 33 43 20 -18 -37 -19 12 27 7 -25 -43 -23 16 41 29 -4 -26 -17 18 37 26 -13 -42 -39 -5 24 22 -8 -30 -24 10 40 40 8 -26 -30 -4 22 25 -4 -39 -42 -12 25 38 14 -16 -25 -2 32 40 12 -24 -42 -22 9 28 10 -23 -38 -14 24 45 30 -8 -30 -18 15 31 18 -23 -45 -31 3 33 28 -4 -27 -16 16 42 34 -2 -38 -36 -6 23 21 -9 -37 -30 3 38 40 12 -22 -24 2 32 29 -3 -37 -43 -16 20 32 6 -23 -26 0 36 44 17 -21 -36 -17 14 26 3 -30 -40 -15 23 42 24 -11 -26 -9 24 36 12 -25 -44 -29 8 29 17 -15 -31 -14 23 47 32 -7 -33 -24 8 29 15 -23 -42 -31 8 37 31 -2 -26 -16 16 40 27 -9 -42 -36 -4 24 20 -10 -34 -26 11 44 38 5 -27 -28 2 28 24 -12 -42 -39 -3 29 34 6 -23 -23 8 37 36 2 -35 -38 -11 21 23 -4 -34 -32 0 38 41 12 -19 -26 0 27 30 -2 -37 -44 -12 24 31 11 -22 -25 3 36 43 12 -28 -38 -15 16 26 -2 -33 -37 -7 33 43 18 -17 -26 -2 28 33 3 -32 -44 -19 19 29 8 -21 -29 1 35 45 17 -24 -36 -12 18 27 2 -34 -40 -12 26 41 18 -17 -26 -3 30 37 6 -34 -43 -18 16 28 5 -28 -29 -2 34 46 19 -18 -32 -10 23 27 0 -37 -44 -14 25 36 15 -17 -27 1 36 38 9 -30 -42 -17 18 26 1 -32 -33 -3 37 46 17 -22 -28 -4 25 27 -2 -39 -43 -12 26 31 9 -23 -25 7 39 37 6 -32 -39 -11 19 24 -5 -36 -34 0 37 40 10 -21 -24 5 31 28 -9 -43 -40 -7 30 28 -1 -27 -23 14 45 37 -1 -32 -33 -1 25 19 -16 -41 -30 10 39 35 -1 -26 -18 14 37 22 -16 -44 -35 3 28 20 -12 -32 -15 25 46 31 -11 -33 -24 10 28 11 -27 -45 -24 17 40 23 -11 -28 -7 28 41 15 -27 -44 -25 11 27 9 -25 -32 -6 35 47 20 -19 -30 -9 25 27 -3 -38 -44 -10 27 35 11 -21 -24 9 40 37 1 -35 -37 -6 25 21 -11 -38 -27 10 43 38 3 -26 -22 10 32 19 -19 -46 -33 4 31 22 -9 -27 -13 24 46 28 -14 -38 -24 10 27 8 -26 -43 -16 26 43 22 -14 -29 -5 29 34 4 -34 -45 -17 19 32 6 -26 -25 7 39 42 7 -29 -32 -4 26 21 -12 -42 -36 8 39 32 0 -27 -16 17 40 22 -17 -45 -33 7 29 15 -21 -35 -12 31 47 23 -19 -32 -14 18 29 2 -33 -43 -14 27 36 11 -22 -25 5 36 35 0 -37 -39 -6 25 22 -8 -36 -25 14 46 37 -5 -29 -22 13 32 13 -27 -47 -25 12 35 19 -15 -27 -2 33 44 14 -25 -40 -15 18 26 -3 -36 -33 -1 38 41 8 -22 -23 7 33 24 -15 -45 -37 4 31 23 -12 -31 -12 26 47 25 -16 -38 -21 14 27 4 -30 -40 -12 33 42 14 -20 -25 4 34 31 -5 -40 -40 -4 28 25 -8 -32 -18 19 46 31 -8 -34 -21 12 28 8 -31 -45 -18 24 40 16 -18 -25 2 35 35 2 -37 -41 -11 26 23 -10 -35 -25 16 45 34 -3 -32 -23 14 31 9 -31 -47 -23 19 37 18 -17 -26 2 36 38 6 -32 -40 -10 22 21 -10 -39 -26 15 44 35 -4 -28 -18 15 33 12 -29 -47 -23 19 34 14 -20 -26 3 39 44 6 -33 -36 -7 24 19 -15 -40 -29 13 43 32 -4 -26 -14 21 36 10 -31 -46 -19 21 31 4 -24 -27 6 43 41 4 -32 -30 2 26 16 -19 -45 -27 15 41 27 -10 -27 -6 27 38 7 -35 -43 -15 21 27 -2 -31 -26 12 47 36 -1 -32 -22 11 30 11 -27 -46 -22 21 40 17 -18 -25 2 36 37 1 -37 -40 -7 25 20 -13 -37 -21 19 45 30 -9 -31 -14 22 29 4 -35 -45 -13 26 35 4 -26 -21 13 44 33 -9 -40 -28 6 28 11 -26 -39 -12 30 45 19 -20 -26 2 31 27 -11 -45 -38 0 33 25 -12 -31 -12 30 47 23 -21 -36 -17 19 25 -5 -38 -38 2 38 37 3 -25 -17 16 39 19 -25 -47 -25 14 31 10 -24 -28 3 42 40 6 -28 -31 2 28 17 -21 -44 -26 17 41 24 -14 -26 -3 34 36 2 -38 -39 -6 26 22 -14 -38 -20 23 48 29 -13 -32 -11 22 29 -1 -39 -43 -9 32 34 2 -27 -16 21 43 27 -19 -44 -24 12 27 2 -32 -36 0 39 44 8 -26 -23 11 35 18 -25 -48 -27 14 34 14 -21 -26 4 38 41 3 -35 -33 0 27 15 -21 -42 -20 23 46 20 -17 -29 -3 31 31 -6 -42 -39 -2 30 23 -11 -31 -13 31 47 22 -24 -36 -12 24 25 -9 -41 -35 5 41 31 -5 -29 -12 25 40 10 -31 -47 -17 21 27 -3 -35 -24 18 46 35 -7 -34 -20 16 31 1 -38 -44 -8 31 34 3 -25 -17 21 43 24 -21 -45 -26 14 28 2 -33 -32 5 43 38 1 -30 -21 14 34 12 -30 -47 -21 21 39 9 -23 -23 13 43 34 -7 -41 -30 7 28 6 -30 -38 -5 37 42 10 -25 -23 11 36 19 -24 -47 -28 13 32 12 -25 -27 8 43 40 0 -36 -30 4 29 11 -29 -42 -14 28 44 14 -23 -24 9 38 24 -18 -47 -30 10 32 10 -24 -31 4 41 43 4 -32 -28 5 29 13 -29 -46 -18 27 42 13 -22 -23 10 38 29 -14 -44 -30 9 29 9 -27 -33 0 40 43 5 -30 -26 10 31 11 -29 -48 -20 22 37 11 -26 -24 13 43 30 -14 -43 -29 11 27 4 -32 -35 0 40 41 2 -28 -22 16 34 10 -30 -48 -19 24 31 4 -26 -22 19 45 29 -16 -39 -21 15 27 -4 -37 -36 3 40 37 -2 -30 -14 23 37 8 -34 -46 -16 25 27 -6 -31 -19 23 50 25 -18 -37 -13 22 25 -10 -43 -34 10 42 30 -10 -28 -5 31 38 2 -38 -44 -5 29 21 -16 -35 -12 32 48 17 -22 -32 -4 28 20 -21 -46 -28 16 39 19 -19 -25 4 40 34 -8 -42 -34 3 27 9 -28 -36 -3 40 43 6 -29 -22 12 33 11 -31 -48 -19 24 34 6 -26 -19 19 44 27 -21 -41 -21 16 27 -6 -38 -32 10 45 32 -7 -31 -8 27 34 -3 -41 -41 -3 31 25 -12 -31 -7 31 44 13 -30 -36 -4 26 18 -23 -45 -20 26 43 16 -20 -25 9 36 24 -19 -47 -27 14 32 8 -27 -27 11 45 37 -4 -36 -22 16 29 -1 -39 -42 -3 36 37 -4 -26 -12 28 41 9 -35 -44 -10 25 20 -15 -37 -16 29 48 18 -23 -31 0 31 20 -20 -48 -26 18 39 13 -23 -24 14 45 33 -13 -44 -26 14 27 3 -33 -35 7 44 36 -5 -31 -14 26 32 -2 -40 -41 -4 32 25 -13 -32 -6 34 44 9 -33 -36 -1 29 14 -26 -41 -13 32 44 12 -25 -21 12 37 18 -26 -48 -19 21 33 1 -30 -21 22 46 28 -17 -36 -11 23 24 -14 -43 -31 13 44 26 -15 -27 5 35 33 -11 -44 -33 10 32 9 -26 -30 8 43 40 -3 -33 -22 19 30 0 -41 -42 -1 36 30 -6 -29 -6 31 42 4 -38 -39 -2 28 15 -23 -39 -6 35 44 8 -27 -26 12 32 9 -33 -46 -15 29 33 -1 -29 -13 26 47 19 -27 -40 -8 25 17 -18 -42 -20 25 46 17 -22 -27 8 35 20 -25 -49 -24 20 30 1 -29 -21 21 48 25 -18 -38 -13 22 22 -15 -43 -27 20 44 22 -16 -28 4 38 26 -19 -49 -29 16 32 4 -30 -27 18 47 32 -12 -35 -14 24 24 -11 -44 -32 13 41 24 -18 -27 6 38 31 -11 -45 -30 12 31 3 -33 -29 13 45 34 -10 -33 -12 25 26 -10 -45 -36 10 38 21 -17 -27 6 39 33 -10 -42 -29 12 30 1 -35 -32 11 46 34 -8 -31 -9 29 31 -11 -47 -36 8 36 17 -21 -26 9 42 36 -9 -40 -24 15 27 -4 -39 -33 11 44 32 -10 -30 -4 33 31 -11 -48 -32 10 33 11 -26 -27 13 47 33 -13 -39 -18 20 26 -10 -44 -32 14 43 25 -15 -25 4 40 29 -16 -45 -29 14 31 2 -30 -25 18 48 30 -17 -33 -8 26 23 -17 -48 -27 16 42 15 -22 -23 14 44 24 -22 -44 -21 21 24 -9 -38 -20 25 47 22 -20 -28 2 32 19 -26 -48 -20 25 33 1 -29 -15 25 44 17 -30 -41 -9 25 17 -23 -41 -11 33 43 8 -27 -20 17 36 8 -35 -45 -9 29 26 -12 -33 -4 37 43 5 -36 -32 6 28 4 -35 -40 0 40 35 -4 -30 -8 33 35 -5 -42 -38 7 32 11 -27 -30 10 46 35 -9 -35 -16 21 26 -11 -46 -30 14 43 20 -19 -26 10 40 25 -21 -47 -20 21 27 -8 -37 -21 27 47 20 -24 -30 5 32 15 -29 -48 -18 28 35 -1 -28 -11 29 44 9 -36 -40 -1 28 14 -28 -38 -2 41 40 0 -30 -14 24 31 -5 -44 -39 6 36 18 -21 -28 8 46 33 -11 -41 -19 20 25 -10 -43 -27 20 45 21 -19 -24 10 38 19 -30 -50 -21 23 30 -5 -33 -13 33 49 13 -29 -31 3 30 8 -33 -43 -5 38 35 -4 -28 -6 34 38 -6 -43 -37 8 33 7 -28 -28 13 45 31 -14 -35 -9 27 23 -19 -48 -27 22 42 10 -25 -18 22 45 17 -29 -44 -8 28 19 -22 -39 -7 36 45 3 -32 -19 20 31 0 -44 -41 2 38 22 -20 -27 7 43 33 -16 -42 -21 20 24 -12 -42 -24 25 49 19 -22 -26 10 35 14 -32 -47 -13 30 27 -12 -33 -7 40 43 3 -36 -28 14 28 0 -40 -37 9 42 26 -15 -27 3 36 26 -21 -48 -24 20 30 -4 -34 -17 28 50 17 -30 -31 6 31 8 -35 -42 -4 38 33 -7 -29 -2 34 37 -9 -45 -31 11 29 0 -35 -25 20 47 25 -21 -32 3 30 16 -30 -46 -14 31 34 -3 -30 -8 35 44 0 -40 -35 9 31 3 -34 -32 11 48 29 -16 -29 1 34 21 -25 -50 -20 25 35 -1 -30 -13 32 46 8 -34 -33 4 30 5 -35 -38 7 44 33 -11 -30 -1 37 28 -20 -47 -24 22 32 -3 -32 -16 31 47 12 -32 -34 6 31 6 -37 -41 0 41 31 -9 -29 1 38 32 -17 -47 -27 19 31 -4 -35 -17 29 48 14 -26 -29 9 32 5 -39 -44 -1 40 27 -14 -27 6 42 32 -17 -46 -22 19 26 -13 -40 -17 32 47 12 -27 -25 15 33 4 -40 -42 0 37 21 -20 -27 11 44 31 -18 -43 -16 23 22 -17 -43 -16 32 45 9 -29 -17 21 37 -2 -44 -40 6 35 13 -24 -25 14 45 29 -22 -38 -7 28 18 -25 -44 -12 35 39 1 -30 -11 31 35 -7 -45 -35 12 32 4 -30 -23 24 51 21 -27 -34 2 31 9 -34 -44 -6 40 31 -11 -29 1 42 30 -16 -45 -25 19 27 -9 -37 -17 31 46 12 -27 -24 15 33 1 -43 -40 6 38 20 -20 -26 12 45 24 -25 -43 -11 26 18 -22 -40 -6 40 41 -2 -31 -11 29 31 -12 -49 -32 16 35 5 -28 -17 28 46 13 -31 -36 6 30 4 -35 -37 9 44 29 -14 -29 6 39 21 -28 -48 -15 28 26 -14 -34 -3 40 42 -1 -38 -21 20 27 -13 -45 -27 22 42 12 -26 -19 24 39 5 -42 -41 4 29 11 -30 -30 15 51 28 -19 -34 -1 31 14 -32 -47 -8 35 32 -9 -30 -1 40 32 -13 -46 -24 21 25 -12 -40 -14 34 46 7 -32 -19 20 32 -7 -46 -36 12 37 12 -25 -21 24 47 16 -33 -38 1 27 6 -32 -37 8 44 30 -15 -30 5 36 20 -29 -48 -14 29 28 -12 -31 0 42 39 -9 -39 -17 21 23 -19 -44 -19 31 42 5 -29 -14 29 38 -4 -46 -31 11 32 1 -33 -20 27 49 15 -30 -31 9 29 1 -41 -39 10 41 21 -19 -25 15 41 15 -30 -44 -5 29 14 -26 -35 7 47 35 -14 -34 -4 32 18 -26 -47 -13 32 32 -8 -31 0 41 35 -14 -45 -21 22 24 -16 -40 -12 36 44 1 -31 -15 25 31 -13 -48 -29 18 33 4 -30 -14 30 44 6 -38 -31 11 29 -4 -41 -30 21 47 16 -24 -22 19 40 4 -42 -41 2 35 12 -28 -24 23 48 24 -25 -36 3 29 7 -38 -40 4 44 28 -15 -26 11 41 18 -31 -47 -9 30 18 -24 -35 9 49 34 -15 -35 -4 29 17 -29 -46 -8 36 30 -9 -29 3 42 29 -20 -45 -17 22 21 -19 -40 -2 42 40 -5 -32 -8 30 24 -24 -47 -21 28 32 -6 -31 -2 40 38 -8 -44 -21 20 24 -17 -41 -14 36 43 1 -30 -12 30 30 -14 -50 -28 24 34 -5 -34 -9 38 44 0 -38 -22 19 27 -13 -45 -21 31 43 5 -29 -10 32 36 -9 -48 -31 17 31 -6 -34 -13 36 43 4 -34 -22 20 26 -13 -47 -26 25 41 5 -29 -13 32 36 -5 -43 -31 15 29 -7 -37 -16 34 47 7 -34 -19 24 27 -13 -48 -29 21 40 3 -29 -9 33 43 -4 -42 -28 18 27 -11 -40 -18 34 44 5 -29 -14 25 32 -14 -48 -28 22 34 -1 -32 -9 37 41 -3 -40 -22 20 25 -14 -43 -17 32 42 2 -29 -8 32 32 -17 -49 -27 22 29 -8 -34 -5 41 41 -8 -39 -17 24 21 -23 -46 -15 35 37 -5 -29 -1 35 29 -22 -49 -18 25 22 -18 -36 2 46 39 -12 -35 -7 30 17 -30 -47 -9 36 32 -12 -29 7 44 27 -24 -46 -11 27 15 -28 -36 10 46 31 -18 -32 7 33 11 -38 -45 0 37 22 -22 -25 17 47 19 -29 -40 1 28 2 -36 -32 17 48 20 -24 -22 19 36 2 -43 -38 10 35 5 -32 -16 32 45 7 -37 -28 15 29 -10 -44 -23 28 45 7 -30 -10 31 35 -11 -49 -26 20 28 -11 -35 -5 41 39 -6 -36 -16 26 20 -25 -47 -10 36 33 -12 -31 5 42 24 -26 -46 -9 30 16 -28 -33 11 48 29 -19 -31 4 34 7 -39 -42 7 40 18 -24 -20 23 44 9 -39 -35 9 27 -3 -39 -24 27 47 11 -30 -19 25 31 -12 -48 -28 25 32 -5 -30 -5 40 41 -9 -43 -16 24 20 -24 -43 -7 40 34 -9 -30 3 36 18 -32 -47 -7 32 17 -24 -28 18 50 22 -28 -34 7 30 1 -40 -34 17 42 14 -24 -17 28 41 -2 -47 -32 15 29 -6 -37 -10 39 44 -2 -34 -14 27 22 -25 -48 -13 33 32 -12 -28 7 42 25 -27 -45 -9 30 12 -31 -33 15 48 24 -22 -26 15 33 0 -46 -38 12 38 7 -30 -14 34 43 -2 -41 -26 19 24 -16 -42 -13 37 40 -4 -30 -2 34 20 -30 -48 -10 31 22 -21 -28 14 48 23 -27 -36 4 30 2 -42 -29 20 44 15 -27 -18 28 35 -8 -47 -31 20 29 -9 -34 -5 43 42 -9 -38 -9 29 18 -28 -46 -3 40 26 -18 -27 15 44 16 -34 -41 3 31 3 -35 -21 29 48 8 -32 -19 24 28 -16 -49 -23 27 34 -5 -29 2 44 31 -22 -44 -10 27 15 -33 -36 13 49 28 -23 -27 15 36 -1 -46 -37 15 36 3 -31 -11 38 42 -4 -40 -20 24 21 -23 -45 -4 43 34 -14 -29 7 40 12 -37 -44 0 35 8 -29 -21 27 47 9 -36 -26 18 26 -14 -48 -19 31 40 -5 -31 2 40 25 -26 -44 -9 29 14 -26 -30 17 52 19 -28 -30 13 31 -6 -48 -29 22 41 1 -30 -8 36 35 -14 -48 -17 26 18 -25 -36 9 45 27 -18 -28 9 34 2 -45 -37 13 37 7 -30 -11 37 40 -7 -43 -19 22 20 -23 -41 -1 42 33 -15 -29 9 38 8 -41 -40 8 35 6 -31 -16 34 48 -1 -40 -21 22 22 -23 -46 -6 42 33 -11 -30 10 41 13 -39 -44 4 31 6 -32 -18 33 47 4 -36 -20 23 23 -24 -47 -12 38 32 -16 -28 10 43 18 -36 -41 2 31 3 -36 -21 32 48 8 -35 -17 25 24 -23 -49 -13 34 27 -15 -27 14 44 17 -35 -39 6 29 -1 -41 -20 31 45 5 -31 -12 30 24 -25 -50 -12 33 22 -20 -26 17 47 18 -35 -34 12 28 -9 -43 -21 31 43 0 -29 -3 35 24 -28 -48 -9 33 17 -27 -26 23 50 16 -32 -28 17 26 -15 -46 -18 33 38 -5 -29 3 42 21 -32 -45 -1 31 7 -33 -22 27 49 9 -35 -19 23 23 -21 -48 -11 37 31 -15 -26 14 45 16 -37 -39 8 31 -3 -40 -17 37 45 0 -35 -8 32 19 -31 -47 -3 37 18 -23 -20 23 45 6 -41 -31 17 28 -15 -43 -9 42 38 -11 -32 4 39 12 -39 -41 6 35 6 -33 -15 36 43 -6 -41 -16 25 19 -28 -43 3 44 25 -20 -22 19 38 0 -45 -31 19 29 -11 -36 -1 46 34 -18 -36 -1 32 4 -42 -38 16 43 9 -29 -11 35 36 -15 -48 -17 27 18 -26 -35 15 51 22 -29 -25 17 31 -11 -47 -25 28 34 -8 -29 7 45 25 -29 -41 2 30 3 -39 -26 30 46 2 -32 -9 31 23 -31 -47 -8 34 18 -27 -21 27 48 5 -39 -28 20 25 -22 -45 -7 44 34 -16 -28 9 40 6 -45 -37 13 32 -4 -34 -5 43 38 -13 -38 -5 31 9 -39 -36 15 44 11 -29 -10 31 34 -17 -49 -17 29 18 -26 -31 17 50 19 -30 -25 18 29 -18 -48 -19 33 32 -11 -29 14 43 15 -36 -37 8 29 -6 -41 -15 41 40 -7 -33 -1 34 12 -37 -40 8 37 7 -30 -11 37 40 -10 -43 -15 27 15 -32 -38 14 47 19 -27 -21 28 32 -14 -50 -20 30 24 -19 -28 15 49 18 -33 -32 13 28 -14 -45 -15 37 38 -10 -29 8 40 9 -42 -40 10 33 -3 -37 -8 42 39 -11 -39 -5 31 8 -40 -37 15 43 9 -30 -9 37 34 -21 -47 -12 30 14 -32 -28 24 50 12 -32 -18 27 22 -27 -49 -9 37 24 -22 -24 24 44 4 -41 -27 20 24 -21 -42 0 46 30 -20 -27 17 35 -6 -48 -28 24 30 -11 -30 6 47 25 -29 -36 7 30 -6 -43 -19 35 41 -7 -31 5 38 14 -41 -42 8 34 1 -34 -9 41 38 -13 -39 -3 31 5 -42 -35 20 43 8 -30 -7 38 29 -24 -47 -8 32 10 -32 -23 32 46 2 -37 -12 27 18 -34 -44 2 40 18 -26 -17 32 40 -10 -46 -20 28 19 -29 -36 18 49 18 -30 -21 24 26 -23 -48 -10 36 22 -22 -23 24 44 5 -42 -25 19 23 -24 -39 5 46 25 -23 -23 22 34 -10 -49 -23 28 25 -18 -30 16 50 14 -35 -31 18 28 -18 -46 -8 40 30 -16 -26 16 40 1 -46 -30 18 28 -14 -34 7 49 27 -28 -33 13 31 -10 -48 -18 34 33 -14 -28 14 45 9 -42 -34 15 30 -12 -37 0 47 30 -21 -29 13 32 -9 -49 -24 28 33 -10 -30 10 46 16 -37 -34 12 28 -13 -42 -7 45 35 -19 -30 12 35 -5 -45 -29 24 33 -12 -31 12 47 20 -32 -35 13 27 -16 -43 -9 41 34 -16 -27 14 38 -1 -47 -31 20 29 -15 -33 9 49 22 -31 -31 15 26 -15 -46 -13 39 31 -14 -27 19 42 2 -45 -29 22 25 -18 -35 9 50 23 -29 -28 19 28 -19 -49 -12 37 27 -20 -25 24 42 2 -43 -26 23 22 -24 -37 10 50 21 -26 -21 23 30 -22 -50 -11 36 23 -23 -22 28 45 -2 -42 -19 24 18 -29 -35 13 46 15 -28 -15 31 27 -26 -48 -7 33 14 -28 -16 34 44 -3 -41 -13 30 10 -38 -34 17 47 7 -30 -6 38 24 -31 -46 1 32 4 -34 -15 38 41 -11 -37 -2 32 3 -42 -32 23 41 -3 -30 3 44 20 -36 -41 9 29 -7 -40 -7 46 35 -18 -31 10 32 -9 -49 -24 31 32 -15 -27 16 47 10 -40 -31 20 25 -22 -40 4 47 24 -26 -23 23 32 -20 -49 -11 34 21 -26 -22 28 45 -1 -43 -17 24 16 -36 -35 17 47 9 -29 -9 35 22 -33 -45 2 34 5 -33 -14 40 38 -13 -40 -2 31 2 -43 -25 27 41 -6 -29 7 43 11 -40 -36 15 30 -15 -36 2 48 27 -26 -29 18 29 -17 -49 -11 37 27 -21 -21 26 41 -4 -47 -20 27 18 -30 -32 22 49 10 -33 -12 32 21 -34 -43 5 39 8 -31 -6 41 33 -22 -42 0 30 0 -43 -18 36 42 -9 -30 9 38 1 -46 -32 22 31 -16 -30 12 49 17 -36 -27 21 24 -22 -44 2 45 19 -25 -18 30 33 -21 -48 -10 31 11 -33 -18 36 45 -6 -37 -6 32 6 -44 -32 23 40 -4 -30 7 41 14 -38 -36 12 29 -14 -38 6 48 27 -25 -26 21 28 -21 -50 -9 39 20 -23 -18 32 42 -12 -45 -13 29 11 -37 -29 27 47 0 -34 -1 36 10 -43 -39 16 35 -5 -31 6 49 23 -33 -32 14 26 -18 -44 -1 44 26 -23 -20 27 36 -19 -50 -11 34 14 -31 -17 34 45 -9 -40 -7 31 4 -44 -30 27 42 -5 -28 9 44 8 -44 -35 16 26 -18 -36 8 51 19 -30 -23 24 22 -26 -45 1 41 15 -25 -11 38 35 -23 -44 -4 31 1 -40 -16 41 39 -14 -31 8 35 -5 -47 -24 29 30 -18 -28 23 46 3 -41 -20 24 18 -31 -36 19 48 8 -32 -6 35 18 -36 -42 11 35 -3 -33 2 47 27 -30 -33 13 26 -20 -46 -4 43 26 -22 -20 29 35 -20 -50 -9 34 9 -33 -18 37 42 -13 -38 0 32 -3 -44 -25 32 36 -11 -27 15 42 0 -45 -24 23 20 -27 -31 24 49 8 -34 -12 29 14 -40 -40 15 39 -1 -31 4 46 20 -35 -37 13 26 -19 -41 4 47 23 -26 -19 27 27 -29 -47 -1 35 8 -29 -8 41 34 -23 -39 4 30 -9 -44 -11 41 31 -19 -24 23 37 -14 -51 -14 33 15 -28 -19 33 44 -8 -40 -5 33 0 -45 -27 31 37 -11 -28 14 42 -1 -47 -26 25 23 -25 -32 26 49 4 -37 -8 30 10 -43 -37 18 38 -5 -30 10 46 13 -41 -30 19 23 -22 -37 16 51 13 -31 -12 31 20 -36 -44 11 38 -1 -31 2 48 20 -32 -34 15 26 -21 -40 4 49 19 -30 -16 29 26 -29 -48 3 36 2 -32 -2 45 29 -25 -34 11 27 -17 -44 -5 44 26 -23 -18 32 31 -23 -47 -2 35 4 -34 -9 43 35 -19 -34 11 29 -16 -47 -11 40 24 -22 -17 30 37 -19 -47 -5 31 4 -37 -12 40 38 -15 -32 12 31 -14 -49 -15 35 24 -24 -18 33 39 -15 -44 -8 31 0 -41 -15 40 38 -15 -30 14 35 -12 -49 -16 34 22 -28 -19 34 43 -11 -42 -2 30 -2 -44 -18 36 36 -16 -28 20 36 -12 -51 -14 30 14 -30 -17 36 41 -12 -37 1 31 -5 -47 -16 38 31 -19 -22 25 39 -16 -49 -13 32 9 -35 -15 38 39 -15 -34 6 33 -11 -48 -14 37 27 -23 -20 32 38 -16 -47 -5 29 1 -40 -12 42 36 -16 -30 16 32 -17 -49 -11 35 19 -28 -15 39 37 -19 -42 2 31 -7 -44 -10 44 30 -22 -23 24 31 -25 -49 -5 36 10 -34 -5 43 34 -26 -34 10 26 -17 -45 -1 44 20 -26 -14 34 27 -30 -46 5 32 -4 -37 1 48 26 -29 -25 23 23 -26 -43 8 44 8 -28 -2 42 20 -37 -38 14 28 -19 -36 13 50 15 -33 -15 31 14 -39 -38 17 37 -6 -30 11 46 10 -40 -26 24 18 -29 -33 25 46 1 -32 1 35 5 -46 -30 26 29 -18 -24 25 45 -4 -42 -11 27 5 -43 -23 35 37 -13 -29 17 36 -10 -51 -16 32 12 -30 -15 39 40 -18 -37 8 29 -14 -47 -10 42 24 -23 -17 32 29 -27 -44 2 31 -6 -37 -1 48 27 -28 -26 22 23 -31 -44 9 42 5 -31 2 44 18 -39 -34 21 23 -22 -35 18 48 6 -33 -6 33 6 -45 -32 24 31 -17 -26 23 46 -3 -44 -14 29 4 -39 -22 35 38 -14 -27 17 34 -14 -49 -14 34 14 -31 -13 42 38 -22 -38 9 29 -16 -45 0 46 19 -28 -12 36 23 -34 -43 10 31 -12 -36 9 49 14 -34 -17 28 17 -38 -37 19 39 -5 -29 12 42 3 -46 -23 27 15 -32 -23 33 44 -9 -34 8 33 -10 -48 -13 38 20 -26 -16 36 36 -24 -44 4 28 -13 -43 0 48 20 -29 -17 30 20 -37 -43 11 37 -6 -29 11 48 11 -40 -22 26 13 -38 -29 28 43 -6 -28 12 38 -7 -50 -20 30 15 -31 -17 37 39 -15 -37 9 29 -15 -46 -5 42 19 -27 -11 36 25 -34 -41 13 30 -16 -34 14 50 12 -33 -13 30 10 -42 -33 25 34 -12 -26 21 44 -6 -45 -12 28 6 -38 -17 41 35 -18 -27 19 31 -22 -45 1 38 6 -32 -1 46 22 -35 -31 21 20 -29 -37 18 45 4 -31 2 37 3 -48 -26 28 21 -25 -23 34 45 -14 -42 1 32 -10 -45 -6 44 22 -24 -12 36 26 -32 -44 11 31 -12 -35 13 48 10 -35 -14 29 9 -44 -29 29 37 -15 -26 23 40 -11 -49 -10 30 3 -36 -9 45 31 -24 -27 23 25 -30 -44 7 41 2 -32 6 46 13 -41 -24 24 17 -33 -27 31 43 -8 -33 12 34 -11 -48 -12 36 13 -31 -9 42 31 -29 -35 13 25 -26 -40 12 48 6 -33 -1 40 7 -45 -28 25 24 -26 -23 33 44 -10 -38 3 32 -9 -46 -8 43 21 -30 -13 37 25 -34 -41 14 27 -17 -35 18 50 6 -37 -6 32 2 -44 -22 32 30 -19 -20 32 36 -20 -45 2 30 -11 -41 3 49 19 -31 -14 31 12 -40 -34 22 33 -16 -28 23 45 -5 -43 -6 33 -3 -42 -11 43 28 -26 -18 31 26 -34 -43 9 33 -8 -32 15 48 7 -39 -14 29 5 -42 -23 36 34 -16 -23 27 34 -23 -46 1 32 -6 -35 5 50 18 -35 -17 26 11 -41 -32 26 36 -13 -25 23 40 -13 -46 -8 32 -2 -37 -5 46 23 -31 -20 28 18 -37 -38 19 35 -10 -27 20 43 -2 -44 -9 29 -1 -40 -12 45 29 -24 -20 29 25 -33 -43 14 36 -9 -30 14 46 1 -43 -12 31 2 -43 -19 39 32 -20 -20 29 31 -29 -45 7 35 -9 -33 13 48 7 -37 -12 31 5 -44 -22 35 31 -21 -21 31 32 -25 -45 6 30 -11 -35 11 50 10 -34 -10 32 6 -46 -27 32 30 -21 -19 31 35 -21 -45 4 27 -15 -40 9 50 10 -34 -6 34 5 -47 -25 32 26 -23 -19 35 36 -22 -40 9 28 -17 -43 10 47 9 -31 -1 36 5 -48 -25 31 19 -28 -15 39 36 -21 -36 11 26 -26 -42 11 45 2 -30 4 41 3 -48 -22 29 14 -32 -13 42 35 -23 -29 20 23 -29 -42 13 42 -3 -29 12 43 -1 -46 -16 29 8 -38 -12 44 31 -25 -24 25 22 -35 -41 18 37 -10 -28 19 45 -5 -45 -10 31 -2 -43 -5 46 23 -27 -14 34 16 -40 -36 21 31 -18 -24 28 43 -12 -41 1 29 -16 -42 1 45 13 -30 -4 39 10 -45 -29 26 21 -28 -20 37 37 -18 -35 13 29 -25 -43 10 42 2 -30 9 42 1 -48 -17 30 9 -37 -10 44 32 -27 -24 26 20 -35 -40 20 37 -9 -27 22 42 -10 -46 -5 30 -6 -41 -1 48 19 -30 -12 33 12 -44 -29 28 27 -23 -20 34 37 -22 -42 7 26 -20 -40 14 46 6 -32 4 36 -3 -48 -15 33 11 -30 -8 45 28 -33 -27 23 18 -34 -33 27 41 -12 -28 21 36 -17 -48 -2 34 -5 -36 9 49 11 -36 -12 30 2 -47 -20 37 27 -25 -14 37 25 -34 -38 17 23 -24 -32 25 47 -7 -34 8 31 -15 -48 -2 39 5 -30 5 46 11 -42 -21 27 7 -38 -17 41 34 -22 -21 27 23 -33 -40 20 34 -16 -28 24 45 -10 -42 0 28 -14 -44 2 45 12 -29 -2 41 5 -45 -25 30 16 -31 -12 42 33 -28 -30 22 19 -38 -35 22 41 -10 -27 22 38 -18 -48 1 32 -8 -36 9 49 8 -35 -7 33 -1 -47 -17 38 19 -27 -11 40 22 -37 -32 22 20 -31 -24 35 41 -12 -28 19 28 -28 -46 9 37 -4 -31 18 46 -1 -44 -6 32 -6 -44 -3 46 19 -29 -7 36 9 -44 -28 27 19 -29 -15 42 35 -28 -32 19 21 -33 -35 24 41 -10 -28 22 35 -22 -49 3 34 -9 -34 14 49 6 -37 -5 33 -3 -48 -12 41 16 -28 -6 42 15 -42 -28 26 14 -33 -19 42 36 -22 -24 24 23 -34 -38 19 34 -13 -26 25 40 -15 -44 5 29 -15 -39 13 47 2 -31 4 36 -6 -49 -10 35 9 -32 1 47 16 -39 -20 27 7 -42 -19 40 29 -24 -16 33 22 -37 -35 21 25 -24 -23 34 37 -19 -35 13 24 -25 -41 18 41 -4 -29 18 41 -12 -48 -4 34 -8 -38 11 48 8 -35 -3 33 -4 -48 -12 42 15 -29 -3 42 15 -40 -26 26 13 -36 -16 42 32 -25 -21 28 20 -37 -34 24 32 -21 -20 33 38 -24 -38 12 25 -26 -36 21 44 -6 -29 16 34 -19 -46 2 35 -6 -33 15 48 1 -40 -5 29 -8 -46 -4 45 14 -29 2 40 2 -47 -20 32 7 -35 -6 46 23 -34 -17 31 9 -42 -25 36 27 -24 -15 37 22 -36 -33 21 21 -29 -23 37 38 -18 -27 23 24 -31 -41 18 36 -13 -23 28 38 -19 -44 6 27 -22 -38 17 46 -3 -32 11 33 -16 -48 1 37 -4 -31 13 46 2 -41 -7 32 -9 -43 -3 44 13 -30 2 38 0 -48 -15 31 8 -34 -3 46 18 -35 -18 30 3 -43 -18 39 24 -26 -10 41 17 -42 -29 24 16 -31 -15 41 33 -28 -23 26 17 -38 -34 29 34 -18 -17 35 29 -31 -37 17 21 -29 -27 32 38 -13 -25 22 26 -32 -42 16 36 -16 -24 28 39 -19 -41 9 25 -24 -37 20 44 -5 -29 17 35 -20 -47 5 31 -12 -32 19 47 -10 -40 4 30 -18 -42 9 43 1 -29 12 41 -11 -46 -4 33 -6 -34 13 50 3 -40 0 31 -10 -49 -2 43 6 -31 7 42 -2 -47 -11 31 0 -39 4 49 12 -34 -6 35 -5 -47 -9 39 10 -31 3 45 8 -44 -17 28 0 -41 -6 47 17 -30 -6 36 1 -49 -16 36 13 -33 0 46 13 -39 -17 28 2 -43 -11 44 21 -29 -5 39 6 -45 -21 31 11 -35 -5 47 19 -33 -16 29 3 -46 -16 40 21 -27 -5 41 11 -44 -24 28 10 -38 -7 46 23 -32 -16 31 5 -44 -19 37 17 -27 -6 42 14 -42 -24 27 7 -39 -9 45 24 -32 -11 32 5 -45 -21 35 15 -32 -4 46 15 -40 -20 29 4 -41 -11 45 21 -28 -6 36 5 -47 -21 32 10 -32 -1 47 15 -38 -14 30 0 -44 -10 44 18 -28 -3 41 3 -48 -17 31 4 -35 1 48 14 -36 -6 32 -3 -46 -9 41 10 -30 5 43 2 -46 -12 31 -2 -39 4 47 10 -34 -2 36 -8 -49 -6 38 5 -31 9 44 -2 -44 -5 30 -13 -40 10 48 3 -31 9 33 -15 -47 0 36 -4 -29 18 44 -7 -40 4 29 -19 -40 14 45 -6 -29 17 35 -22 -46 6 33 -15 -27 27 45 -14 -34 14 25 -29 -38 21 39 -12 -24 27 31 -30 -41 16 25 -26 -25 35 38 -20 -28 23 20 -38 -35 26 29 -21 -15 38 25 -37 -31 21 16 -34 -18 41 30 -26 -17 32 9 -44 -24 32 18 -29 -6 44 16 -39 -20 25 4 -42 -7 45 18 -31 -2 38 1 -48 -12 33 4 -33 8 45 4 -40 -5 29 -11 -41 3 44 4 -30 13 40 -11 -48 1 32 -11 -32 21 46 -10 -35 12 28 -26 -39 17 40 -11 -23 29 34 -28 -41 15 24 -25 -26 35 36 -21 -25 27 16 -40 -31 29 25 -25 -13 41 23 -37 -25 25 7 -41 -13 46 21 -31 -8 35 3 -49 -15 35 9 -31 6 46 5 -43 -7 30 -9 -43 6 46 4 -31 12 36 -16 -45 4 33 -11 -31 24 44 -13 -35 12 24 -28 -37 25 37 -14 -23 30 27 -33 -38 21 20 -32 -17 41 30 -28 -20 27 8 -44 -22 35 20 -30 -4 44 8 -45 -17 31 -1 -38 3 47 8 -34 2 34 -12 -50 1 40 -4 -29 20 42 -11 -41 7 27 -24 -35 23 43 -14 -25 24 26 -35 -36 22 27 -28 -18 42 30 -31 -26 26 11 -41 -19 39 23 -29 -5 40 6 -47 -16 31 3 -33 7 49 7 -38 1 31 -18 -45 8 42 -6 -27 22 39 -20 -42 11 27 -26 -26 32 38 -20 -25 25 17 -41 -31 30 25 -25 -10 43 18 -42 -21 29 3 -41 -5 47 13 -31 0 36 -10 -48 -2 37 -3 -30 20 44 -13 -39 9 25 -27 -36 24 38 -17 -23 28 24 -34 -34 23 21 -29 -14 44 25 -34 -17 28 3 -44 -10 42 12 -28 2 40 -4 -47 -7 32 -9 -37 19 46 -7 -33 14 26 -29 -40 22 35 -17 -21 33 29 -34 -31 23 14 -35 -15 43 24 -29 -11 33 1 -50 -11 36 4 -30 12 45 -4 -41 1 29 -19 -39 21 44 -9 -27 22 25 -34 -38 23 27 -25 -14 41 28 -34 -21 28 5 -42 -13 42 16 -29 1 41 -4 -50 -5 32 -9 -33 21 45 -8 -34 13 24 -32 -37 23 35 -19 -17 37 23 -38 -27 27 12 -36 -7 45 18 -33 -5 33 -6 -48 -2 38 -1 -29 19 40 -14 -43 10 25 -25 -33 31 37 -21 -23 29 17 -41 -28 29 19 -29 -2 46 14 -39 -11 30 -7 -42 6 46 1 -30 16 33 -22 -43 12 31 -20 -23 34 34 -26 -25 26 12 -39 -19 41 21 -29 1 42 0 -48 -8 30 -6 -36 18 47 -5 -33 15 26 -30 -38 24 34 -19 -16 38 24 -37 -27 28 7 -38 -6 46 13 -33 -1 36 -13 -48 4 38 -9 -29 26 41 -20 -37 16 20 -32 -27 38 29 -24 -12 37 8 -48 -18 33 5 -31 9 48 -1 -38 5 29 -22 -40 19 39 -12 -22 30 25 -36 -32 25 17 -32 -10 46 19 -34 -10 32 -9 -47 1 41 -3 -27 22 36 -23 -40 14 24 -27 -22 40 32 -26 -18 30 5 -46 -16 39 9 -29 10 44 -4 -44 0 28 -20 -34 27 40 -15 -23 26 19 -39 -30 29 17 -30 -5 46 12 -41 -9 31 -13 -42 9 43 -7 -27 21 32 -31 -39 22 22 -28 -13 42 24 -33 -17 30 -3 -45 -3 42 4 -30 15 38 -19 -43 11 26 -23 -25 36 34 -26 -23 29 7 -45 -15 38 12 -30 7 45 -8 -44 1 28 -21 -32 27 40 -18 -23 27 15 -42 -26 33 17 -29 1 44 3 -41 -5 29 -16 -40 18 44 -10 -26 25 24 -35 -32 27 19 -29 -6 45 15 -36 -10 30 -12 -43 10 43 -5 -26 22 33 -30 -38 21 21 -30 -11 44 22 -33 -11 31 -7 -47 2 41 -3 -27 25 35 -25 -39 17 20 -31 -18 42 26 -29 -12 31 -2 -45 -4 37 0 -27 20 42 -21 -40 13 21 -31 -24 37 30 -27 -13 35 1 -48 -9 36 -1 -32 19 43 -14 -38 14 21 -32 -27 35 31 -26 -11 37 8 -48 -12 33 -2 -31 18 46 -9 -35 15 22 -34 -32 32 28 -25 -8 39 7 -45 -13 31 -5 -34 18 45 -8 -30 17 22 -35 -33 29 26 -26 -6 43 8 -45 -11 30 -8 -37 16 45 -10 -30 22 24 -39 -32 29 21 -26 -2 44 9 -42 -8 30 -14 -38 17 43 -9 -26 26 24 -37 -29 30 15 -31 -1 47 6 -39 -1 27 -19 -41 18 40 -12 -21 31 23 -38 -26 28 9 -34 3 46 5 -34 5 29 -25 -39 21 35 -17 -18 38 19 -42 -23 30 1 -39 9 46 1 -33 13 27 -30 -36 24 28 -24 -9 41 14 -41 -14 29 -8 -38 14 47 -6 -28 22 25 -35 -33 27 21 -28 -4 45 11 -41 -5 30 -15 -39 18 43 -14 -22 31 21 -41 -27 28 9 -32 4 48 3 -38 8 29 -26 -36 26 32 -22 -12 37 15 -43 -15 30 -3 -35 16 44 -7 -32 17 22 -35 -30 31 24 -25 -3 43 4 -44 -6 28 -17 -34 24 41 -16 -23 27 16 -43 -22 35 12 -32 9 43 -7 -41 7 24 -26 -29 33 31 -24 -13 35 4 -46 -9 35 -2 -29 23 42 -18 -32 19 15 -40 -19 40 18 -28 3 38 -10 -45 4 31 -19 -26 37 33 -27 -20 28 3 -46 -8 41 4 -29 19 37 -23 -40 15 19 -33 -15 44 20 -32 -3 33 -13 -48 7 34 -11 -22 32 26 -33 -25 27 5 -39 1 47 3 -32 15 29 -29 -37 20 26 -27 -7 43 14 -40 -9 29 -16 -38 18 41 -12 -21 30 18 -42 -24 31 6 -33 8 46 -4 -37 11 22 -34 -30 32 26 -24 -5 40 1 -45 -4 31 -14 -31 29 39 -22 -23 27 9 -43 -12 40 6 -31 15 40 -19 -40 14 21 -32 -17 42 19 -32 -3 35 -11 -46 6 35 -15 -21 34 29 -34 -23 25 -1 -40 2 46 0 -31 21 28 -33 -36 25 18 -30 -1 46 7 -38 2 28 -21 -36 25 34 -20 -16 36 9 -43 -15 32 -5 -32 19 41 -16 -29 23 14 -40 -18 39 16 -30 11 42 -14 -41 12 23 -28 -19 40 26 -31 -7 32 -10 -46 7 37 -13 -20 33 28 -36 -24 29 1 -40 5 47 -2 -29 18 25 -35 -32 27 17 -31 2 45 2 -40 4 27 -25 -33 30 32 -22 -11 38 2 -46 -6 32 -11 -28 28 37 -25 -25 25 6 -44 -7 42 5 -27 18 34 -27 -37 18 19 -33 -8 47 12 -33 2 29 -21 -40 22 31 -21 -11 40 11 -41 -12 29 -12 -38 23 41 -18 -22 29 12 -45 -16 34 6 -31 18 41 -19 -35 19 15 -36 -12 43 13 -32 7 33 -22 -42 15 25 -26 -14 44 17 -37 -7 30 -17 -40 19 39 -15 -19 33 14 -45 -16 31 -5 -32 20 43 -16 -30 22 13 -41 -17 40 10 -29 14 38 -21 -40 15 19 -32 -12 46 16 -33 0 31 -23 -42 19 30 -21 -13 42 14 -40 -9 29 -14 -35 26 40 -20 -18 30 8 -46 -12 36 -2 -29 24 39 -25 -30 24 10 -41 -7 46 5 -32 16 31 -30 -37 23 19 -30 -3 47 6 -36 5 26 -28 -35 29 29 -25 -8 39 0 -44 0 29 -18 -24 32 31 -28 -14 30 -3 -47 3 38 -9 -21 29 27 -36 -25 29 1 -38 9 46 -8 -27 20 17 -40 -25 33 10 -31 12 43 -13 -38 14 20 -36 -17 43 17 -31 6 33 -19 -43 15 26 -26 -10 42 15 -38 -3 28 -19 -36 23 34 -21 -11 35 6 -47 -6 30 -13 -26 31 36 -26 -19 30 0 -46 2 40 -7 -24 29 25 -34 -26 27 4 -38 12 46 -7 -29 22 18 -40 -24 34 9 -31 14 40 -17 -36 16 18 -34 -14 45 14 -30 9 31 -26 -40 20 23 -27 -6 45 6 -41 1 26 -25 -32 33 28 -26 -5 37 -5 -45 2 31 -20 -23 38 26 -35 -13 28 -11 -42 14 38 -16 -16 33 14 -44 -15 29 -8 -33 25 39 -21 -22 27 4 -43 -4 39 -3 -26 26 29 -31 -28 26 3 -39 9 46 -8 -29 20 20 -40 -23 33 8 -28 14 42 -17 -35 18 13 -39 -9 43 8 -31 14 31 -31 -34 24 17 -30 2 45 1 -37 10 22 -33 -24 36 20 -28 6 36 -16 -42 13 25 -27 -9 43 12 -34 3 29 -25 -35 28 27 -24 -4 40 0 -44 4 28 -24 -22 36 26 -28 -6 33 -14 -41 14 31 -18 -13 41 13 -42 -9 29 -18 -33 29 33 -24 -11 33 -3 -46 2 34 -14 -22 36 24 -36 -16 30 -11 -38 19 40 -18 -17 34 8 -45 -9 33 -10 -28 30 33 -28 -21 30 -6 -42 8 39 -12 -21 32 15 -41 -18 31 -7 -32 21 40 -21 -22 29 3 -44 -4 38 -7 -23 30 24 -36 -22 28 -2 -39 17 41 -13 -24 28 9 -46 -11 35 -2 -27 29 34 -28 -25 26 0 -39 7 43 -9 -25 27 17 -43 -17 35 -1 -29 23 40 -23 -27 25 4 -43 1 42 -4 -26 28 22 -37 -21 30 1 -33 20 40 -19 -26 25 6 -43 -6 40 -3 -25 29 26 -37 -24 29 -1 -36 15 44 -14 -26 27 9 -43 -10 38 -1 -23 28 30 -32 -23 26 -2 -38 14 42 -12 -22 29 14 -44 -14 35 -5 -27 29 33 -31 -21 28 -2 -41 11 42 -13 -22 32 11 -44 -12 32 -8 -30 29 34 -25 -20 28 -5 -43 8 41 -14 -18 33 13 -40 -10 31 -11 -32 29 35 -26 -17 29 -8 -44 9 36 -15 -16 37 13 -42 -8 30 -15 -31 30 32 -25 -9 33 -10 -44 10 32 -19 -14 41 12 -40 -5 28 -20 -32 31 30 -28 -6 35 -11 -44 11 28 -23 -11 46 11 -38 1 27 -28 -30 33 22 -28 2 37 -14 -40 14 23 -31 -8 45 6 -35 9 26 -33 -28 33 18 -29 9 38 -19 -37 20 16 -33 -3 46 3 -34 16 20 -36 -25 35 10 -30 16 39 -24 -31 23 8 -40 2 47 -4 -27 23 17 -42 -19 35 -1 -32 25 35 -27 -24 26 -1 -40 8 41 -12 -21 31 11 -42 -9 30 -13 -26 32 31 -29 -14 28 -10 -40 16 36 -18 -10 39 4 -44 -1 28 -20 -22 38 21 -32 -2 29 -22 -38 23 26 -25 -2 41 -6 -42 10 20 -31 -13 43 14 -31 10 27 -32 -31 28 15 -29 9 42 -15 -35 19 11 -37 -3 43 -1 -27 22 20 -39 -21 32 1 -29 22 35 -26 -26 27 -1 -44 7 41 -14 -19 34 10 -42 -10 30 -16 -25 34 27 -33 -9 31 -16 -40 19 30 -21 -6 40 -3 -42 4 25 -28 -15 44 15 -32 9 27 -29 -30 29 18 -27 10 41 -16 -36 19 12 -37 -1 43 -2 -27 22 19 -39 -20 33 -1 -29 25 34 -28 -23 29 -4 -38 16 37 -16 -18 35 5 -44 -4 31 -17 -21 38 21 -33 -4 26 -23 -34 27 25 -28 0 39 -13 -40 13 18 -32 -4 44 2 -32 15 21 -37 -23 34 8 -26 20 33 -30 -27 24 1 -36 15 41 -15 -21 29 4 -45 -2 35 -13 -19 35 20 -38 -9 26 -18 -32 32 28 -26 -3 33 -16 -40 16 22 -27 -2 44 1 -35 12 17 -37 -14 40 6 -28 20 28 -33 -26 29 2 -31 18 41 -20 -23 27 0 -43 8 36 -15 -15 36 11 -40 -4 28 -22 -24 37 23 -31 1 31 -22 -37 27 21 -26 6 42 -14 -34 18 14 -39 -3 45 0 -27 24 17 -41 -18 34 -3 -28 29 29 -33 -17 28 -11 -37 22 34 -22 -9 37 -6 -43 9 27 -24 -7 43 7 -35 9 21 -36 -23 37 11 -29 18 31 -29 -30 25 3 -33 17 41 -20 -22 29 1 -44 8 37 -15 -16 37 9 -41 -3 26 -24 -21 38 20 -30 3 30 -27 -34 26 17 -29 9 41 -17 -32 23 7 -40 3 43 -8 -21 30 11 -44 -8 32 -12 -20 36 23 -34 -6 27 -22 -34 30 25 -28 4 36 -19 -39 21 14 -32 4 44 -7 -30 21 11 -43 -7 39 -6 -22 32 20 -40 -11 30 -16 -27 36 27 -31 -5 32 -19 -40 22 25 -27 4 42 -12 -36 18 13 -37 -1 43 -3 -28 25 12 -42 -10 34 -8 -23 35 24 -35 -10 28 -19 -33 29 27 -29 3 34 -19 -39 20 16 -30 5 43 -9 -31 20 11 -41 -2 40 -7 -23 30 15 -42 -9 32 -15 -25 38 22 -30 -1 28 -24 -33 28 19 -29 11 39 -18 -34 23 8 -36 8 45 -11 -24 27 6 -45 0 33 -17 -14 38 13 -40 2 27 -27 -22 39 15 -31 11 29 -30 -28 29 5 -30 19 38 -24 -24 26 -6 -39 13 36 -19 -10 38 -1 -44 7 24 -26 -9 43 6 -35 14 19 -37 -18 37 3 -27 25 26 -36 -17 28 -10 -29 30 33 -28 -9 32 -18 -40 22 26 -27 2 40 -13 -37 18 9 -38 2 43 -8 -23 28 8 -44 -5 34 -13 -17 38 16 -38 -1 26 -28 -24 36 19 -29 12 28 -31 -28 28 3 -31 19 38 -24 -19 29 -6 -40 16 33 -21 -7 40 -7 -40 12 20 -32 -3 44 -2 -29 19 13 -42 -9 37 -5 -21 33 18 -39 -8 27 -18 -24 37 20 -28 3 28 -28 -30 30 11 -28 18 36 -25 -24 27 -3 -38 17 36 -21 -11 35 -7 -43 12 25 -28 -3 44 -5 -35 16 16 -39 -7 39 -5 -23 30 14 -40 -7 28 -16 -20 38 19 -33 2 26 -29 -27 35 14 -29 19 32 -30 -24 27 -3 -35 24 36 -23 -10 34 -13 -40 20 25 -25 2 41 -12 -35 19 10 -36 3 42 -12 -22 29 5 -44 2 32 -18 -12 41 8 -37 8 22 -33 -17 39 6 -27 22 21 -37 -16 30 -8 -27 32 25 -31 -7 27 -25 -31 31 17 -29 12 34 -28 -30 24 1 -34 19 37 -22 -16 31 -10 -42 17 27 -25 -1 40 -12 -40 17 13 -35 4 42 -9 -23 26 4 -43 4 34 -17 -11 39 5 -38 6 18 -34 -12 40 2 -28 23 18 -40 -12 30 -12 -21 35 21 -34 -3 25 -28 -28 35 13 -27 15 29 -33 -25 30 -4 -29 25 31 -28 -10 27 -18 -36 26 22 -28 8 36 -24 -30 23 3 -36 18 39 -20 -16 31 -9 -43 16 26 -24 0 41 -8 -36 17 8 -37 5 42 -11 -21 30 2 -44 4 29 -21 -9 42 3 -38 12 17 -37 -6 41 -2 -23 30 14 -43 -4 29 -17 -17 41 12 -37 8 20 -35 -17 38 5 -25 26 21 -36 -13 30 -15 -22 36 19 -33 3 25 -28 -25 35 8 -28 22 29 -33 -19 30 -11 -30 29 27 -26 0 29 -24 -32 28 11 -28 17 35 -27 -22 26 -7 -34 24 31 -26 -1 36 -19 -37 23 12 -29 16 40 -23 -23 26 -5 -37 19 35 -24 -4 38 -14 -35 20 16 -32 9 40 -18 -24 26 -2 -41 10 32 -21 -1 37 -9 -40 17 14 -33 6 43 -9 -22 27 -1 -43 7 31 -22 -7 39 -4 -38 14 13 -35 1 40 -10 -22 30 2 -41 5 29 -22 -8 40 -1 -35 14 15 -36 -2 40 -7 -20 30 4 -43 1 27 -23 -8 41 2 -33 16 12 -40 -5 40 -8 -18 32 7 -41 3 25 -26 -10 41 4 -31 19 13 -41 -7 34 -10 -17 36 9 -41 2 21 -28 -9 44 0 -27 22 12 -41 -7 33 -16 -15 39 7 -37 6 20 -32 -11 42 0 -24 26 13 -41 -4 32 -20 -15 37 7 -34 9 19 -35 -10 39 -3 -22 32 12 -42 -1 28 -22 -12 41 5 -33 15 15 -40 -9 37 -9 -20 34 9 -41 1 24 -28 -11 42 2 -29 19 12 -42 -4 33 -13 -16 38 5 -41 7 21 -32 -6 41 -1 -24 27 8 -44 -1 32 -22 -10 40 2 -36 13 15 -38 -1 40 -9 -20 31 4 -43 6 24 -26 -5 42 -5 -32 19 7 -40 4 37 -14 -12 36 -3 -40 12 19 -33 3 43 -11 -25 25 -1 -42 11 30 -21 -5 39 -11 -35 17 11 -34 10 38 -16 -16 31 -10 -41 16 23 -27 6 38 -16 -29 22 -2 -36 17 34 -21 -7 35 -16 -38 22 13 -29 15 38 -22 -20 26 -11 -36 26 25 -28 7 34 -25 -30 25 0 -30 24 32 -28 -9 28 -20 -31 32 13 -27 18 29 -32 -18 29 -13 -26 33 22 -31 5 26 -32 -22 31 2 -24 28 22 -39 -6 24 -23 -21 36 10 -28 18 18 -40 -10 33 -12 -17 38 9 -35 6 19 -34 -10 39 -5 -22 31 6 -43 3 26 -26 -5 45 -4 -30 21 7 -39 5 38 -18 -10 36 -7 -39 15 14 -31 9 40 -16 -19 28 -8 -38 17 25 -27 5 36 -20 -30 24 0 -33 23 32 -25 -4 29 -23 -31 26 9 -25 21 30 -31 -14 25 -17 -28 33 20 -28 14 26 -37 -18 30 -7 -20 34 17 -34 5 21 -34 -14 40 0 -23 28 11 -40 -1 26 -25 -9 40 0 -30 21 8 -41 1 35 -15 -10 36 -7 -36 15 13 -33 8 38 -16 -17 27 -10 -38 20 19 -30 9 35 -23 -24 27 -7 -33 25 26 -27 2 28 -28 -25 30 2 -26 27 23 -34 -5 24 -26 -21 36 7 -26 22 16 -39 -8 29 -17 -14 40 6 -33 16 13 -40 0 37 -11 -15 36 -5 -41 14 17 -31 7 38 -15 -19 28 -7 -37 19 23 -24 9 36 -23 -26 25 -5 -30 27 27 -28 2 27 -29 -25 31 1 -25 29 22 -36 -2 24 -27 -18 40 5 -25 24 13 -42 -1 29 -19 -9 42 -3 -31 18 10 -39 7 36 -17 -8 35 -12 -36 18 12 -33 15 34 -23 -13 28 -16 -33 30 17 -27 16 30 -33 -18 28 -13 -23 36 15 -31 10 21 -37 -12 34 -9 -18 36 6 -37 7 17 -33 -2 40 -9 -21 28 -3 -41 14 22 -27 7 40 -20 -25 23 -5 -33 25 28 -25 6 30 -28 -24 30 -4 -26 30 22 -34 3 20 -33 -16 37 -2 -22 31 9 -40 5 23 -27 -5 43 -7 -23 26 1 -40 13 28 -23 3 37 -18 -29 22 -1 -31 25 28 -26 2 26 -29 -24 31 1 -24 30 19 -35 -1 22 -28 -13 40 -1 -22 26 6 -39 3 26 -25 -3 39 -13 -29 23 -1 -37 17 29 -22 2 30 -25 -27 25 -2 -26 27 26 -31 -1 25 -33 -19 37 1 -21 31 10 -39 3 22 -30 -5 42 -5 -24 27 -1 -40 12 24 -25 5 37 -21 -25 24 -7 -32 27 24 -26 7 27 -32 -21 31 -5 -22 34 14 -36 7 18 -33 -7 38 -8 -16 31 -2 -41 16 17 -28 6 38 -19 -16 27 -11 -35 27 19 -26 14 29 -33 -15 28 -15 -21 36 10 -31 14 16 -37 -5 32 -13 -11 36 -4 -38 17 8 -34 13 36 -21 -9 29 -21 -31 27 7 -28 23 24 -32 -6 25 -25 -17 39 4 -25 26 9 -40 3 27 -23 -4 41 -10 -27 24 -3 -35 20 28 -25 6 31 -27 -25 27 -6 -24 32 17 -32 5 20 -36 -9 36 -10 -16 36 2 -37 10 15 -32 10 37 -18 -16 27 -16 -32 26 12 -26 19 27 -31 -11 27 -21 -19 39 5 -27 23 10 -39 -2 28 -21 -4 39 -9 -28 20 -3 -37 19 28 -25 4 28 -28 -24 28 -6 -22 33 16 -32 8 19 -36 -5 37 -10 -13 36 -4 -38 15 12 -33 14 35 -22 -12 27 -20 -29 30 9 -26 24 20 -36 -3 23 -26 -10 40 -2 -24 25 3 -41 12 24 -25 8 36 -21 -22 26 -12 -30 30 19 -27 13 19 -36 -12 31 -15 -12 39 2 -34 19 8 -38 10 32 -21 -3 34 -21 -30 24 0 -28 29 23 -31 3 22 -32 -13 36 -8 -16 35 3 -37 12 15 -32 8 36 -19 -11 29 -16 -29 27 10 -25 23 23 -36 -5 24 -27 -12 38 -1 -23 29 0 -41 11 21 -27 7 37 -22 -19 26 -13 -29 33 14 -26 17 21 -38 -8 27 -18 -10 40 -3 -29 20 1 -37 16 28 -24 6 32 -26 -23 27 -9 -24 35 13 -30 14 16 -39 -3 34 -17 -9 35 -10 -32 20 1 -32 20 27 -26 -1 28 -31 -19 32 -6 -19 34 9 -37 9 13 -35 4 37 -16 -8 31 -16 -33 25 5 -26 26 25 -32 1 21 -30 -14 36 -6 -19 31 -1 -41 14 15 -30 11 35 -23 -12 27 -23 -27 31 8 -24 27 16 -37 1 20 -28 -3 40 -12 -18 27 -10 -34 24 16 -28 19 26 -32 -9 25 -23 -16 38 2 -24 25 4 -39 10 21 -25 6 36 -21 -18 27 -15 -27 31 12 -26 20 17 -39 -4 26 -21 -6 40 -10 -25 25 -6 -35 22 20 -26 13 27 -34 -13 28 -16 -15 38 0 -27 23 2 -38 10 24 -24 7 34 -24 -19 27 -13 -24 35 11 -27 18 12 -38 1 28 -20 0 38 -14 -26 24 -7 -31 26 20 -27 14 21 -37 -9 28 -19 -11 38 -4 -28 21 0 -36 21 27 -24 8 28 -32 -17 28 -15 -19 37 4 -31 19 7 -39 11 29 -23 3 33 -25 -22 26 -10 -22 36 10 -31 15 12 -39 2 27 -21 -2 38 -18 -26 23 -8 -28 31 18 -28 16 19 -36 -5 29 -20 -7 37 -11 -25 23 -6 -35 24 22 -26 12 22 -35 -12 28 -16 -10 37 -5 -30 23 -1 -36 18 25 -25 9 26 -32 -14 26 -15 -16 39 2 -27 20 4 -39 14 25 -28 8 32 -27 -17 27 -17 -19 33 7 -29 22 6 -40 8 24 -26 7 34 -25 -17 27 -16 -21 35 7 -26 22 9 -41 5 24 -25 6 34 -21 -16 26 -16 -27 32 10 -23 24 13 -37 5 20 -27 2 38 -18 -16 28 -17 -28 29 8 -25 27 14 -36 3 20 -31 1 38 -16 -13 28 -18 -30 27 7 -23 27 18 -34 6 18 -29 2 38 -15 -12 28 -18 -30 25 4 -25 28 16 -34 6 19 -33 1 36 -15 -8 33 -16 -31 23 -1 -25 31 17 -33 8 17 -36 0 35 -16 -7 34 -17 -27 23 -5 -25 30 15 -31 13 15 -38 2 29 -17 0 34 -18 -26 25 -9 -25 32 14 -29 18 14 -38 1 28 -20 1 36 -20 -21 25 -14 -26 33 11 -25 21 11 -39 5 21 -25 6 36 -22 -15 26 -17 -26 32 4 -23 27 6 -39 10 17 -30 10 34 -22 -11 26 -25 -21 33 -1 -21 28 3 -38 12 9 -31 17 30 -24 -3 28 -30 -18 32 -8 -17 36 -1 -34 19 5 -33 19 26 -24 4 23 -33 -12 28 -14 -11 37 -6 -29 24 -1 -31 25 21 -25 15 20 -35 -7 25 -21 -4 38 -13 -21 25 -12 -31 28 11 -25 21 15 -38 4 20 -27 2 38 -17 -12 24 -21 -27 30 3 -23 28 8 -37 10 13 -31 11 31 -23 -2 25 -26 -20 33 -7 -16 34 0 -30 18 4 -34 18 25 -26 8 24 -32 -11 28 -18 -9 38 -9 -24 22 -7 -32 25 15 -24 19 17 -36 0 21 -26 1 37 -16 -16 27 -17 -28 31 4 -22 29 7 -38 11 15 -31 13 33 -24 -2 27 -27 -18 32 -9 -14 34 -4 -30 20 3 -32 21 23 -26 9 20 -35 -6 27 -21 -4 37 -14 -22 24 -10 -29 29 9 -25 23 9 -38 5 18 -27 8 34 -22 -9 25 -25 -20 33 -4 -16 33 -3 -37 18 8 -30 20 25 -28 4 20 -34 -6 33 -16 -4 36 -16 -27 23 -8 -25 32 12 -28 19 9 -36 8 22 -24 11 32 -25 -10 24 -23 -13 36 -4 -17 28 -6 -34 20 7 -25 23 21 -30 5 19 -32 1 34 -17 -4 32 -18 -25 25 -6 -20 36 7 -29 18 4 -38 15 24 -26 12 27 -31 -8 24 -24 -6 38 -8 -17 28 -13 -31 25 6 -21 28 12 -35 9 13 -32 9 31 -23 -2 25 -27 -16 29 -13 -12 36 -7 -29 22 -2 -31 26 18 -26 20 15 -37 2 22 -26 5 35 -20 -11 26 -23 -22 35 -3 -17 31 -2 -33 18 6 -31 23 22 -30 7 17 -35 -1 29 -19 -2 33 -19 -22 25 -15 -20 34 3 -24 22 0 -35 16 15 -27 20 22 -31 -1 19 -29 1 35 -14 -6 28 -22 -25 27 -5 -17 33 5 -31 17 3 -35 18 23 -25 15 21 -33 -4 27 -25 0 36 -14 -15 26 -19 -23 34 -2 -20 31 0 -34 16 7 -29 21 23 -28 7 18 -35 -1 29 -19 -1 33 -20 -19 26 -16 -21 33 0 -24 24 -3 -35 18 13 -27 23 21 -31 5 16 -32 3 32 -18 -3 29 -26 -20 28 -10 -15 36 -2 -25 23 -5 -33 25 14 -21 22 14 -34 5 16 -29 11 33 -21 -3 24 -27 -14 33 -12 -12 36 -12 -30 21 -7 -27 29 10 -25 18 9 -37 11 21 -26 13 29 -28 -5 22 -26 -6 34 -14 -10 27 -18 -27 28 -4 -19 33 3 -30 18 2 -33 21 19 -26 17 17 -35 1 20 -26 3 34 -21 -11 24 -25 -17 32 -6 -14 32 -8 -30 23 -2 -26 29 12 -28 17 10 -37 10 20 -24 12 25 -28 -6 23 -26 -5 36 -13 -11 29 -21 -23 27 -6 -18 34 1 -29 20 -1 -32 23 18 -24 17 15 -36 3 20 -25 7 32 -23 -7 22 -28 -12 33 -10 -10 31 -14 -28 24 -7 -21 32 6 -26 20 3 -35 19 16 -24 18 19 -32 3 18 -30 6 33 -17 -2 25 -28 -14 28 -13 -12 35 -10 -22 23 -11 -25 30 7 -23 24 1 -35 16 13 -27 21 22 -30 5 16 -35 3 32 -19 2 27 -27 -14 25 -16 -8 38 -10 -21 25 -15 -26 30 2 -19 29 0 -33 17 5 -27 22 19 -28 12 13 -38 6 22 -23 7 28 -29 -9 22 -23 -7 35 -12 -12 28 -19 -24 28 -7 -18 34 0 -29 20 -3 -30 26 12 -23 20 12 -36 9 17 -28 15 26 -27 1 18 -30 -2 31 -18 -3 30 -23 -18 26 -16 -13 35 -6 -20 27 -13 -29 26 4 -21 30 6 -33 14 6 -30 22 19 -25 12 13 -34 5 23 -22 9 28 -27 -8 24 -27 -4 33 -14 -8 28 -21 -23 27 -9 -16 34 -5 -25 22 -7 -30 29 9 -23 25 5 -35 12 10 -27 20 19 -28 9 15 -33 7 26 -20 6 26 -29 -9 25 -25 -2 35 -15 -10 26 -24 -21 31 -5 -13 33 -7 -29 24 -6 -25 30 6 -22 23 2 -35 18 12 -24 26 19 -31 9 12 -33 11 26 -21 8 22 -34 -6 24 -21 1 35 -19 -10 25 -26 -14 34 -9 -9 31 -16 -25 24 -9 -20 33 0 -24 22 -6 -33 25 9 -22 24 8 -33 11 7 -31 21 21 -28 12 14 -35 5 23 -22 11 27 -27 -5 21 -28 -3 33 -17 -3 27 -25 -15 26 -15 -9 35 -10 -20 23 -15 -22 32 0 -16 30 -5 -31 20 -1 -24 30 8 -27 16 2 -35 18 17 -23 19 15 -34 7 12 -31 13 28 -24 4 19 -31 -1 25 -20 4 31 -25 -9 22 -24 -6 33 -13 -9 26 -21 -21 26 -10 -12 35 -8 -25 23 -13 -23 31 3 -22 27 -4 -32 22 2 -24 29 11 -28 15 1 -32 18 16 -24 20 15 -34 6 16 -28 14 26 -26 4 17 -34 0 27 -22 6 28 -27 -8 22 -23 -2 35 -17 -7 25 -22 -17 29 -12 -9 33 -14 -19 22 -15 -18 31 -1 -15 29 -10 -28 25 -1 -18 32 4 -28 21 -3 -27 24 11 -22 22 4 -35 14 9 -26 22 19 -29 13 10 -34 12 21 -23 14 19 -31 4 17 -30 10 29 -25 3 20 -34 -3 26 -20 2 31 -23 -11 21 -23 -6 33 -18 -7 26 -23 -16 27 -13 -9 35 -12 -20 23 -18 -17 34 -4 -17 30 -13 -27 22 -4 -17 34 1 -25 22 -7 -30 26 4 -21 28 1 -32 17 3 -25 28 13 -28 17 4 -32 18 16 -25 21 15 -33 8 12 -28 18 22 -25 10 13 -35 4 20 -23 14 24 -29 -1 18 -30 5 29 -22 3 21 -31 -5 25 -21 4 30 -22 -6 21 -25 -6 32 -15 -4 29 -24 -15 26 -19 -5 33 -15 -14 23 -21 -16 33 -10 -9 31 -15 -23 23 -13 -15 35 -4 -17 27 -16 -24 26 -4 -15 32 -6 -26 21 -8 -23 30 4 -20 24 -4 -28 24 0 -19 30 4 -29 18 -3 -27 25 9 -23 22 2 -34 17 6 -24 26 11 -26 15 3 -31 20 14 -23 21 9 -35 12 9 -26 21 18 -27 13 9 -32 13 17 -24 18 15 -32 5 13 -29 15 23 -26 10 13 -33 7 20 -25 14 24 -30 3 13 -31 10 26 -22 8 18 -32 1 19 -22 10 28 -28 -2 17 -31 2 27 -20 4 25 -30 -6 21 -24 6 30 -22 -3 22 -28 -4 29 -17 3 27 -28 -8 22 -26 0 33 -18 -3 22 -29 -7 28 -17 2 29 -24 -10 21 -22 -3 33 -17 -2 25 -27 -13 25 -17 -1 33 -20 -11 23 -24 -7 32 -15 -8 26 -25 -13 25 -15 -4 36 -15 -10 22 -22 -11 33 -13 -5 28 -22 -14 24 -20 -7 35 -14 -11 23 -22 -13 29 -11 -3 32 -20 -14 23 -21 -10 33 -12 -9 26 -23 -15 27 -13 -6 33 -17 -18 24 -19 -11 33 -12 -6 27 -21 -17 26 -16 -5 33 -16 -12 22 -23 -11 31 -13 -7 28 -20 -14 24 -19 -5 34 -15 -10 23 -23 -12 28 -13 -6 31 -22 -14 23 -21 -5 33 -14 -9 23 -25 -11 27 -15 0 30 -21 -13 21 -22 -3 32 -16 -4 23 -26 -10 26 -18 0 31 -22 -9 23 -25 -3 31 -15 0 23 -26 -8 24 -22 2 31 -21 -5 21 -29 -3 27 -17 3 24 -27 -8 18 -23 6 29 -21 1 19 -31 1 25 -20 7 23 -28 -2 19 -27 8 28 -21 4 18 -33 1 21 -22 13 22 -27 3 13 -30 10 24 -23 11 15 -32 5 15 -25 18 21 -28 9 9 -31 15 19 -22 15 12 -33 10 8 -25 22 16 -26 14 4 -32 19 12 -22 22 8 -31 15 4 -26 26 12 -24 18 -1 -30 22 6 -20 27 3 -29 18 -2 -22 29 5 -19 23 -5 -28 22 -1 -18 32 -3 -23 23 -10 -20 30 -3 -14 27 -13 -22 23 -9 -10 34 -9 -16 23 -17 -16 30 -9 -8 30 -19 -15 24 -17 -7 34 -14 -10 23 -26 -11 26 -16 1 28 -24 -7 21 -26 0 29 -19 1 21 -31 -2 23 -22 9 26 -29 1 17 -29 9 23 -22 9 15 -33 8 15 -25 18 19 -29 9 6 -32 17 17 -23 20 7 -33 15 5 -23 24 10 -25 17 -2 -29 23 6 -19 27 -2 -29 21 -4 -20 33 0 -19 23 -12 -24 26 -4 -15 29 -12 -20 21 -15 -14 34 -8 -11 26 -20 -14 26 -15 -4 30 -17 -11 21 -24 -3 28 -20 1 22 -27 -4 20 -21 9 24 -25 3 13 -30 7 23 -21 12 15 -31 7 11 -25 18 16 -25 15 4 -32 17 10 -20 23 4 -30 17 -1 -24 26 6 -22 24 -7 -27 23 -3 -15 32 -8 -21 21 -14 -16 30 -8 -10 27 -22 -15 24 -16 -4 32 -18 -9 18 -25 -3 27 -19 3 24 -26 -4 18 -23 9 25 -24 5 12 -30 10 18 -21 17 13 -31 11 6 -25 22 13 -24 18 -1 -28 19 3 -19 26 -4 -25 19 -7 -20 29 -2 -18 24 -14 -21 26 -9 -8 33 -13 -12 20 -22 -7 29 -14 -2 24 -26 -9 21 -22 4 27 -22 2 14 -30 7 21 -21 16 14 -32 7 9 -25 20 13 -25 17 -1 -29 22 7 -19 27 -2 -26 19 -5 -20 30 -2 -15 25 -16 -20 26 -11 -5 31 -16 -12 21 -21 -3 32 -16 -1 20 -26 -1 23 -22 9 22 -24 5 13 -29 12 19 -22 17 11 -32 13 5 -21 24 7 -24 19 -6 -27 23 1 -16 27 -9 -23 21 -13 -14 31 -9 -12 22 -22 -11 25 -17 2 29 -24 -6 18 -25 6 26 -20 8 16 -32 5 13 -24 18 15 -29 13 2 -27 23 9 -21 23 -4 -29 22 -4 -14 29 -6 -18 21 -16 -15 29 -11 -6 29 -21 -11 22 -21 1 28 -19 1 16 -29 5 22 -21 14 17 -28 7 7 -27 19 12 -24 19 -1 -28 21 2 -17 29 -4 -24 20 -14 -17 31 -9 -9 25 -21 -14 24 -18 1 27 -20 -1 17 -28 4 23 -20 11 14 -32 7 11 -24 23 12 -26 16 -2 -27 23 3 -17 26 -5 -24 22 -11 -14 31 -10 -12 22 -21 -10 26 -15 2 23 -24 -3 17 -27 11 23 -22 10 11 -31 11 12 -20 22 8 -27 15 -2 -22 27 3 -15 26 -11 -21 24 -11 -7 31 -14 -9 21 -25 -3 24 -17 6 20 -28 2 14 -27 15 17 -23 14 3 -31 19 8 -18 23 0 -25 20 -7 -20 32 -6 -13 23 -19 -16 25 -15 0 27 -23 -5 16 -27 6 22 -21 10 13 -31 10 9 -22 24 7 -24 16 -5 -24 27 2 -13 27 -12 -21 22 -15 -7 30 -14 -7 18 -27 -1 25 -21 8 18 -30 5 10 -23 18 14 -22 17 0 -28 22 1 -17 28 -6 -19 21 -14 -12 30 -12 -5 23 -25 -6 22 -20 7 22 -26 3 11 -27 14 17 -20 18 3 -29 17 1 -17 27 -3 -19 19 -15 -15 27 -11 -6 25 -22 -9 21 -20 5 23 -23 5 11 -31 11 14 -20 21 8 -28 16 -2 -20 29 0 -16 23 -14 -16 25 -13 -4 26 -20 -7 17 -27 5 22 -19 9 12 -30 10 8 -22 24 6 -25 17 -5 -21 28 -3 -13 26 -16 -19 22 -18 -2 28 -20 -1 18 -28 4 20 -20 14 12 -29 11 7 -22 25 5 -20 21 -9 -21 24 -7 -9 27 -18 -11 18 -22 1 25 -19 4 15 -29 6 16 -22 20 10 -25 16 -2 -23 27 -1 -13 24 -15 -17 22 -16 -4 28 -20 -3 16 -27 5 19 -22 13 11 -30 11 4 -23 25 5 -21 21 -12 -20 26 -7 -7 25 -20 -10 21 -23 2 25 -19 7 12 -29 9 13 -21 21 5 -26 17 -7 -19 27 -5 -11 24 -18 -14 23 -18 3 24 -22 1 13 -27 8 18 -21 17 6 -28 15 1 -19 29 -4 -19 20 -16 -14 26 -13 0 23 -25 -2 16 -25 11 16 -22 13 6 -30 17 4 -16 26 -3 -21 20 -13 -13 28 -12 -3 21 -25 -3 20 -22 12 15 -26 10 6 -25 21 7 -19 25 -9 -21 21 -9 -8 29 -14 -9 17 -25 0 22 -19 10 13 -29 10 6 -23 21 8 -19 19 -11 -19 25 -9 -6 25 -19 -9 18 -23 4 22 -20 9 10 -28 17 9 -20 25 0 -23 19 -12 -14 28 -9 -4 23 -23 -7 21 -19 10 20 -26 10 5 -27 19 8 -16 23 -7 -24 21 -10 -9 28 -13 -5 18 -24 1 21 -19 11 15 -30 10 5 -21 25 5 -19 22 -11 -17 24 -12 -4 25 -22 -5 16 -25 7 19 -21 13 6 -27 16 1 -18 26 -5 -18 20 -16 -10 26 -14 -2 19 -26 2 16 -21 16 14 -24 14 -3 -24 24 0 -13 25 -14 -15 21 -15 0 26 -18 4 13 -28 11 14 -19 20 3 -25 16 -4 -15 29 -8 -9 22 -20 -7 22 -19 11 19 -25 6 8 -25 19 9 -18 21 -9 -21 23 -10 -6 29 -17 -5 17 -27 6 20 -18 14 6 -28 15 1 -19 29 -2 -14 21 -17 -10 26 -14 4 19 -25 3 11 -23 18 11 -19 19 -5 -22 23 -4 -8 27 -15 -9 19 -22 4 23 -21 10 11 -28 13 6 -17 25 -4 -18 19 -14 -13 26 -14 0 21 -26 1 14 -22 16 11 -23 15 -3 -21 23 -5 -10 26 -18 -10 18 -20 4 23 -22 7 8 -27 15 8 -17 26 -4 -22 18 -15 -9 28 -15 -1 18 -26 4 16 -19 18 8 -26 14 -4 -20 27 -5 -10 23 -20 -10 22 -19 7 22 -23 9 6 -24 21 6 -16 23 -8 -19 21 -13 -4 26 -19 0 17 -25 7 12 -21 18 3 -25 18 -5 -11 28 -10 -9 18 -23 -1 21 -19 12 14 -27 10 1 -21 26 0 -14 23 -16 -14 22 -16 2 22 -21 4 8 -26 17 8 -18 23 -5 -21 21 -9 -6 26 -19 -4 13 -26 8 17 -20 17 4 -27 18 -5 -15 26 -9 -9 19 -22 -2 21 -20 12 16 -25 11 2 -22 26 0 -14 21 -14 -13 21 -17 4 20 -25 4 7 -26 18 7 -18 21 -9 -20 22 -12 -3 24 -20 0 13 -25 11 15 -17 18 -2 -26 21 -8 -12 27 -13 -6 18 -25 3 18 -19 14 7 -26 16 -3 -16 26 -7 -10 21 -19 -5 21 -18 9 17 -26 12 2 -20 25 1 -14 20 -17 -12 22 -16 6 21 -24 8 7 -26 18 7 -14 23 -11 -16 20 -14 -1 24 -20 3 12 -25 13 11 -18 21 -4 -21 20 -12 -6 28 -17 -1 15 -25 9 12 -18 18 3 -24 18 -8 -12 28 -10 -4 17 -25 2 16 -19 16 9 -24 15 -5 -17 26 -6 -8 21 -24 -3 18 -19 15 13 -22 13 -5 -21 23 -4 -9 23 -19 -6 17 -19 9 19 -22 13 1 -21 21 -2 -11 25 -14 -9 15 -19 7 18 -21 10 4 -25 19 3 -12 25 -12 -12 19 -20 5 21 -20 10 6 -25 17 2 -14 24 -8 -15 19 -19 -2 25 -17 10 11 -26 11 3 -16 25 -4 -13 19 -18 -4 23 -17 9 14 -27 11 2 -19 24 -1 -13 20 -19 -8 21 -15 8 14 -24 9 2 -23 23 0 -14 21 -15 -10 21 -17 7 18 -24 10 4 -21 22 2 -14 20 -16 -11 19 -19 6 19 -23 10 2 -24 22 2 -12 23 -15 -12 18 -18 8 19 -20 9 6 -24 18 0 -12 23 -15 -8 18 -21 5 18 -19 10 4 -23 19 -1 -12 25 -12 -9 17 -24 6 18 -18 13 4 -25 18 -4 -11 26 -13 -9 15 -23 6 16 -19 15 2 -25 19 -5 -13 26 -11 -7 16 -22 5 17 -17 17 3 -23 17 -6 -11 25 -12 -3 16 -26 6 14 -18 19 3 -24 17 -9 -12 25 -13 -1 13 -24 7 10 -19 19 2 -20 18 -13 -8 24 -13 2 16 -25 9 9 -19 23 -2 -19 19 -17 -7 23 -14 5 14 -25 9 3 -18 25 -4 -15 20 -17 -5 18 -16 9 12 -24 13 0 -18 25 -6 -10 18 -21 -3 18 -19 13 10 -23 13 -4 -14 25 -8 -7 19 -23 2 15 -19 18 6 -21 16 -9 -13 24 -12 -1 17 -23 6 10 -18 20 3 -19 18 -12 -12 23 -14 3 17 -25 9 6 -20 23 -1 -13 19 -16 -6 21 -16 10 14 -25 11 -2 -16 25 -4 -9 22 -20 -3 17 -18 15 9 -22 14 -6 -16 24 -10 -5 19 -23 -1 12 -18 19 4 -20 17 -13 -12 22 -15 3 16 -24 6 7 -20 23 -1 -16 20 -16 -5 20 -17 9 13 -24 13 -1 -16 25 -5 -9 19 -21 1 16 -17 15 5 -20 13 -8 -11 23 -13 -2 17 -23 7 10 -18 21 1 -18 18 -14 -8 23 -15 7 13 -26 11 3 -16 24 -5 -12 17 -19 0 20 -16 12 6 -23 16 -5 -12 25 -12 -3 16 -22 5 13 -18 20 0 -18 18 -12 -5 24 -15 4 10 -25 13 4 -13 23 -10 -12 17 -18 5 19 -20 13 3 -22 18 -6 -8 25 -15 -3 13 -24 10 11 -17 18 -4 -17 18 -13 -1 21 -18 7 7 -25 18 2 -13 23 -12 -9 17 -19 6 16 -19 14 0 -21 20 -5 -6 22 -18 1 10 -22 15 8 -16 20 -11 -12 19 -15 3 20 -21 10 2 -19 22 -2 -10 22 -18 -3 15 -19 15 11 -21 14 -7 -13 22 -11 1 18 -24 4 7 -18 21 0 -14 18 -19 -5 18 -17 12 11 -25 14 -4 -14 27 -12 -3 16 -23 5 12 -18 21 -1 -18 17 -15 -5 22 -16 6 8 -24 14 -2 -11 24 -13 -7 15 -23 6 13 -17 16 -1 -18 19 -12 -4 21 -17 6 7 -22 16 3 -11 21 -14 -9 17 -20 9 14 -18 17 -4 -18 22 -9 -2 18 -18 2 7 -19 19 5 -14 19 -15 -8 18 -16 10 14 -22 13 -4 -17 22 -10 -3 17 -22 5 11 -20 18 0 -15 17 -15 -6 20 -16 10 8 -21 14 -3 -13 24 -11 -4 13 -22 6 11 -17 18 -5 -15 17 -16 -1 19 -18 9 4 -22 17 -2 -7 22 -15 -3 14 -22 13 11 -16 21 -10 -14 19 -16 4 16 -21 9 1 -20 21 -6 -6 19 -20 1 12 -19 15 6 -16 17 -13 -9 21 -16 6 10 -23 15 -1 -13 24 -10 -4 16 -21 5 12 -16 18 -1 -16 17 -15 -2 19 -17 10 4 -21 18 -6 -6 24 -15 -1 12 -20 14 6 -15 19 -12 -12 18 -16 8 16 -21 12 -1 -18 21 -8 -2 19 -20 3 11 -20 18 1 -13 18 -16 -3 19 -17 11 7 -22 16 -6 -8 23 -12 2 10 -25 11 4 -12 25 -9 -11 15 -20 6 15 -18 13 -2 -18 19 -10 0 20 -18 6 4 -20 17 -1 -10 20 -17 -5 14 -19 15 5 -18 14 -10 -10 19 -14 6 11 -23 12 -1 -13 21 -10 -5 14 -21 7 10 -16 20 -3 -15 16 -16 1 18 -17 14 1 -20 17 -7 -5 20 -17 2 8 -22 17 3 -12 19 -16 -5 17 -18 13 8 -20 16 -8 -10 21 -10 5 13 -22 12 -1 -14 21 -11 -6 13 -21 6 11 -16 18 -5 -15 17 -15 3 18 -17 11 0 -19 19 -8 -4 19 -17 4 7 -20 17 -2 -9 20 -16 -3 14 -17 14 6 -18 15 -9 -10 20 -14 6 11 -23 14 -3 -11 23 -12 -3 11 -23 12 6 -14 20 -9 -10 17 -17 8 14 -19 14 -5 -14 22 -10 2 16 -20 8 1 -17 19 -4 -7 17 -20 3 10 -15 18 -2 -14 14 -16 -1 17 -17 12 4 -19 17 -9 -4 19 -18 5 7 -19 16 1 -8 19 -18 -4 12 -18 15 5 -15 16 -11 -5 16 -16 9 9 -20 14 -8 -10 21 -13 2 10 -21 13 3 -12 22 -11 -4 14 -19 11 10 -14 18 -9 -10 19 -16 7 10 -19 12 -5 -14 22 -12 0 14 -21 9 4 -17 20 -8 -6 14 -21 6 11 -17 18 -7 -13 16 -14 4 14 -18 15 -2 -16 19 -11 1 18 -22 8 1 -16 22 -5 -5 16 -20 4 8 -16 20 -4 -13 16 -18 1 14 -14 14 -2 -15 17 -10 -1 16 -17 8 2 -17 19 -4 -5 18 -18 3 8 -18 20 -1 -9 15 -18 2 13 -17 15 1 -15 16 -12 0 18 -15 10 1 -18 17 -8 -2 17 -19 7 5 -18 21 -3 -8 17 -18 2 9 -16 19 -1 -11 15 -16 0 15 -15 15 0 -18 15 -12 -1 16 -18 8 3 -17 17 -6 -3 18 -19 5 6 -16 19 -4 -10 18 -18 3 9 -13 18 -2 -14 16 -15 2 16 -16 13 -3 -16 17 -11 2 16 -19 7 1 -15 19 -8 -2 15 -19 5 6 -15 19 -5 -9 16 -19 5 10 -15 18 -6 -12 17 -15 3 14 -18 12 -4 -13 20 -12 3 14 -21 11 -2 -12 20 -8 -3 13 -21 9 4 -13 19 -11 -6 12 -18 10 9 -13 18 -10 -8 16 -16 9 8 -15 14 -9 -9 18 -13 6 6 -21 14 -5 -7 21 -14 2 8 -21 14 0 -10 19 -15 0 9 -17 14 0 -11 18 -14 -4 16 -16 14 1 -16 16 -14 -2 18 -16 11 0 -18 16 -10 -1 15 -19 6 1 -16 18 -7 -2 14 -20 5 5 -14 19 -5 -7 14 -18 8 9 -14 17 -9 -10 16 -17 8 10 -18 14 -9 -9 19 -11 8 8 -18 13 -6 -10 22 -12 3 8 -20 13 -2 -7 19 -16 1 8 -18 17 -3 -9 15 -16 0 10 -14 16 -2 -11 15 -15 1 14 -14 15 -3 -14 17 -12 4 14 -17 11 -6 -13 19 -10 2 13 -19 10 -3 -10 21 -12 1 10 -20 13 1 -12 18 -11 -2 8 -19 14 3 -12 16 -14 -2 12 -18 15 3 -14 16 -15
0.000000 0.009996 0.019985 0.029966 0.039940 0.049907 0.059866 0.069817 0.079761 0.089698 0.099628 0.109550 0.119465 0.129372 0.139273 0.149166 0.159051 0.168930 0.178801 0.188665 0.198522 0.208372 0.218214 0.228050 0.237878 0.257513 0.267320 0.277120 0.286913 0.296699 0.306478 0.316249 0.326014 0.335772 0.345523 0.355267 0.365004 0.374734 0.384457 0.394174 0.403883 0.413586 0.423281 0.432970 0.442652 0.452327 0.461996 0.471658 0.481313 0.490961 0.500602 0.510237 0.519865 0.529487 0.539101 0.548709 0.558311 0.567906 0.577494 0.587075 0.596650 0.606219 0.615781 0.625336 0.634885 0.644427 0.653962 0.663492 0.673014 0.682531 0.692040 0.701544 0.711041 0.720531 0.739493 0.748964 0.758429 0.767888 0.777340 0.786786 0.796226 0.805659 0.815086 0.824507 0.833922 0.843330 0.852732 0.862128 0.871517 0.880901 0.890278 0.899649 0.909014 0.918372 0.927725 0.937071 0.946411 0.955746 0.965074 0.974396 0.983712 0.993022 1.002325 1.011623 1.020915 1.030201 1.039480 1.048754 1.058022 1.067284 1.076540 1.085790 1.095034 1.104272 1.113504 1.122730 1.131951 1.141165 1.150374 1.159577 1.168774 1.177965 1.187150 1.205504 1.214671 1.223834 1.232990 1.242141 1.251286 1.260425 1.269558 1.278686 1.287808 1.296924 1.306035 1.315140 1.324240 1.333333 1.342421 1.351504 1.360581 1.369652 1.378718 1.387778 1.396832 1.405881 1.414925 1.423962 1.432995 1.442022 1.451043 1.460059 1.469069 1.478074 1.487073 1.496067 1.505055 1.514038 1.523016 1.531988 1.540955 1.549916 1.558872 1.567822 1.576768 1.585707 1.594642 1.603571 1.612495 1.621413 1.630326 1.639234 1.657034 1.665926 1.674813 1.683694 1.692570 1.701441 1.710307 1.719167 1.728023 1.736873 1.745718 1.754557 1.763392 1.772221 1.781045 1.789864 1.798678 1.807487 1.816291 1.825089 1.833883 1.842671 1.851454 1.860233 1.869006 1.877774 1.886537 1.895295 1.904048 1.912795 1.921538 1.930276 1.939009 1.947737 1.956460 1.965178 1.973891 1.982599 1.991302 2.000000 2.008693 2.017381 2.026065 2.034743 2.043417 2.052085 2.060749 2.069408 2.078062 2.095356 2.103995 2.112630 2.121260 2.129885 2.138505 2.147120 2.155731 2.164337 2.172938 2.181534 2.190126 2.198712 2.207294 2.215872 2.224444 2.233012 2.241575 2.250134 2.258687 2.267236 2.275781 2.284320 2.292856 2.301386 2.309912 2.318433 2.326949 2.335461 2.343968 2.352471 2.360969 2.369462 2.377951 2.386435 2.394914 2.403389 2.411860 2.420326 2.428787 2.437244 2.445696 2.454144 2.462587 2.471026 2.479460 2.487890 2.496315 2.504736 2.521564 2.529972 2.538375 2.546773 2.555167 2.563557 2.571942 2.580323 2.588699 2.597071 2.605438 2.613802 2.622160 2.630515 2.638865 2.647210 2.655552 2.663889 2.672221 2.680550 2.688873 2.697193 2.705508 2.713819 2.722126 2.730428 2.738727 2.747020 2.755310 2.763595 2.771876 2.780153 2.788426 2.796694 2.804958 2.813218 2.821473 2.829725 2.837972 2.846215 2.854454 2.862688 2.870918 2.879145 2.887367 2.895585 2.903798 2.912008 2.920213 2.936612 2.944805 2.952994 2.961178 2.969359 2.977536 2.985708 2.993876 3.002041 3.010201 3.018357 3.026509 3.034657 3.042801 3.050941 3.059077 3.067209 3.075336 3.083460 3.091580 3.099696 3.107807 3.115915 3.124019 3.132119 3.140214 3.148306 3.156394 3.164478 3.172558 3.180634 3.188706 3.196774 3.204838 3.212898 3.220954 3.229007 3.237055 3.245100 3.253140 3.261177 3.269210 3.277239 3.285264 3.293285 3.301303 3.309316 3.317326 3.325331 3.341331 3.349326 3.357316 3.365303 3.373285 3.381264 3.389240 3.397211 3.405178 3.413142 3.421102 3.429058 3.437011 3.444960 3.452904 3.460846 3.468783 3.476717 3.484646 3.492573 3.500495 3.508414 3.516329 3.524240 3.532148 3.540051 3.547951 3.555848 3.563741 3.571630 3.579515 3.587397 3.595275 3.603149 3.611020 3.618887 3.626751 3.634610 3.642466 3.650319 3.658168 3.666013 3.673855 3.681693 3.689527 3.697358 3.705185 3.713009 3.720829 3.736458 3.744267 3.752073 3.759875 3.767674 3.775469 3.783260 3.791048 3.798833 3.806614 3.814391 3.822165 3.829935 3.837702 3.845465 3.853225 3.860981 3.868734 3.876483 3.884229 3.891971 3.899710 3.907445 3.915177 3.922905 3.930630 3.938352 3.946070 3.953785 3.961496 3.969203 3.976908 3.984609 3.992306 4.000000 4.007691 4.015378 4.023062 4.030742 4.038419 4.046093 4.053763 4.061430 4.069093 4.076753 4.084410 4.092063 4.099713 4.107360 4.122643 4.130280 4.137913 4.145543 4.153169 4.160793 4.168413 4.176029 4.183643 4.191253 4.198859 4.206463 4.214063 4.221660 4.229253 4.236843 4.244430 4.252014 4.259595 4.267172 4.274746 4.282316 4.289884 4.297448 4.305009 4.312566 4.320121 4.327672 4.335220 4.342765 4.350306 4.357845 4.365380 4.372912 4.380440 4.387966 4.395488 4.403007 4.410523 4.418036 4.425545 4.433052 4.440555 4.448055 4.455552 4.463046 4.470536 4.478024 4.485508 4.500467 4.507942 4.515414 4.522883 4.530348 4.537810 4.545270 4.552726 4.560179 4.567629 4.575076 4.582519 4.589960 4.597398 4.604832 4.612263 4.619692 4.627117 4.634539 4.641958 4.649374 4.656787 4.664197 4.671604 4.679008 4.686409 4.693807 4.701201 4.708593 4.715982 4.723367 4.730750 4.738130 4.745506 4.752880 4.760251 4.767618 4.774983 4.782344 4.789703 4.797059 4.804411 4.811761 4.819108 4.826451 4.833792 4.841130 4.848465 4.855796 4.870451 4.877774 4.885094 4.892412 4.899726 4.907037 4.914345 4.921651 4.928953 4.936253 4.943549 4.950843 4.958134 4.965422 4.972707 4.979989 4.987268 4.994545 5.001818 5.009089 5.016356 5.023621 5.030883 5.038142 5.045398 5.052652 5.059902 5.067150 5.074395 5.081636 5.088875 5.096112 5.103345 5.110576 5.117803 5.125028 5.132250 5.139469 5.146686 5.153899 5.161110 5.168318 5.175523 5.182726 5.189925 5.197122 5.204316 5.211507 5.218696 5.233064 5.240244 5.247421 5.254596 5.261768 5.268937 5.276103 5.283266 5.290427 5.297585 5.304740 5.311892 5.319042 5.326189 5.333333 5.340475 5.347614 5.354750 5.361883 5.369014 5.376141 5.383267 5.390389 5.397509 5.404626 5.411740 5.418852 5.425961 5.433067 5.440170 5.447271 5.454369 5.461465 5.468558 5.475648 5.482735 5.489820 5.496902 5.503982 5.511059 5.518133 5.525204 5.532273 5.539339 5.546403 5.553464 5.560522 5.567578 5.574631 5.588729 5.595774 5.602817 5.609857 5.616894 5.623929 5.630961 5.637990 5.645017 5.652041 5.659063 5.666082 5.673098 5.680112 5.687123 5.694132 5.701138 5.708142 5.715143 5.722141 5.729137 5.736130 5.743121 5.750109 5.757095 5.764078 5.771058 5.778036 5.785012 5.791984 5.798955 5.805922 5.812888 5.819850 5.826810 5.833768 5.840723 5.847676 5.854626 5.861573 5.868518 5.875461 5.882401 5.889338 5.896273 5.903206 5.910136 5.917063 5.923989 5.937831 5.944749 5.951664 5.958576 5.965486 5.972394 5.979299 5.986202 5.993102 6.000000 6.006895 6.013788 6.020679 6.027567 6.034452 6.041335 6.048216 6.055094 6.061970 6.068843 6.075714 6.082582 6.089448 6.096312 6.103173 6.110032 6.116888 6.123742 6.130593 6.137442 6.144289 6.151133 6.157975 6.164815 6.171652 6.178486 6.185319 6.192149 6.198976 6.205801 6.212624 6.219444 6.226262 6.233078 6.239891 6.246702 6.253510 6.260316 6.267120 6.280721 6.287517 6.294312 6.301104 6.307893 6.314680 6.321465 6.328248 6.335028 6.341806 6.348582 6.355355 6.362126 6.368894 6.375661 6.382425 6.389186 6.395946 6.402703 6.409457 6.416210 6.422960 6.429707 6.436453 6.443196 6.449937 6.456675 6.463412 6.470146 6.476877 6.483607 6.490334 6.497059 6.503781 6.510501 6.517219 6.523935 6.530649 6.537360 6.544069 6.550775 6.557480 6.564182 6.570882 6.577579 6.584275 6.590968 6.597659 6.604347 6.617718 6.624400 6.631079 6.637757 6.644432 6.651105 6.657776 6.664444 6.671111 6.677775 6.684437 6.691096 6.697754 6.704409 6.711062 6.717713 6.724361 6.731008 6.737652 6.744294 6.750934 6.757571 6.764207 6.770840 6.777471 6.784100 6.790726 6.797351 6.803973 6.810593 6.817211 6.823827 6.830441 6.837052 6.843661 6.850268 6.856873 6.863476 6.870077 6.876675 6.883271 6.889866 6.896458 6.903048 6.909635 6.916221 6.922804 6.929386 6.935965 6.949117 6.955689 6.962260 6.968829 6.975395 6.981959 6.988521 6.995081 7.001639 7.008195 7.014749 7.021300 7.027850 7.034397 7.040942 7.047486 7.054027 7.060566 7.067102 7.073637 7.080170 7.086700 7.093229 7.099755 7.106280 7.112802 7.119322 7.125840 7.132356 7.138870 7.145382 7.151892 7.158399 7.164905 7.171409 7.177910 7.184410 7.190907 7.197402 7.203896 7.210387 7.216876 7.223363 7.229848 7.236331 7.242813 7.249291 7.255768 7.262243 7.275187 7.281656 7.288123 7.294587 7.301050 7.307511 7.313969 7.320426 7.326881 7.333333 7.339784 7.346233 7.352679 7.359124 7.365566 7.372007 7.378445 7.384882 7.391317 7.397749 7.404180 7.410608 7.417035 7.423459 7.429882 7.436303 7.442721 7.449138 7.455553 7.461965 7.468376 7.474785 7.481192 7.487596 7.493999 7.500400 7.506799 7.513196 7.519591 7.525984 7.532375 7.538764 7.545151 7.551536 7.557919 7.564301 7.570680 7.577057 7.583433 7.596178 7.602548 7.608915 7.615281 7.621645 7.628007 7.634367 7.640725 7.647081 7.653435 7.659787 7.666138 7.672486 7.678832 7.685177 7.691520 7.697860 7.704199 7.710536 7.716871 7.723204 7.729536 7.735865 7.742192 7.748518 7.754841 7.761163 7.767483 7.773801 7.780117 7.786431 7.792743 7.799054 7.805362 7.811669 7.817973 7.824276 7.830577 7.836876 7.843174 7.849469 7.855762 7.862054 7.868344 7.874632 7.880918 7.887202 7.893484 7.899765 7.912320 7.918595 7.924868 7.931139 7.937408 7.943676 7.949941 7.956205 7.962467 7.968727 7.974985 7.981242 7.987496 7.993749 8.000000 8.006249 8.012496 8.018742 8.024985 8.031227 8.037467 8.043705 8.049942 8.056176 8.062409 8.068640 8.074869 8.081096 8.087321 8.093545 8.099767 8.105987 8.112205 8.118421 8.124636 8.130849 8.137060 8.143269 8.149476 8.155682 8.161886 8.168088 8.174288 8.180487 8.186683 8.192878 8.199071 8.205263 8.211452 8.223826 8.230010 8.236192 8.242373 8.248552 8.254729 8.260905 8.267078 8.273250 8.279420 8.285588 8.291755 8.297920 8.304083 8.310244 8.316404 8.322561 8.328717 8.334872 8.341024 8.347175 8.353324 8.359471 8.365617 8.371761 8.377903 8.384043 8.390182 8.396319 8.402454 8.408587 8.414719 8.420849 8.426977 8.433104 8.439228 8.445351 8.451473 8.457592 8.463710 8.469826 8.475941 8.482054 8.488165 8.494274 8.500382 8.506488 8.512592 8.518694 8.530894 8.536992 8.543087 8.549181 8.555274 8.561364 8.567453 8.573540 8.579626 8.585710 8.591792 8.597872 8.603951 8.610028 8.616104 8.622177 8.628249 8.634320 8.640388 8.646455 8.652521 8.658584 8.664646 8.670707 8.676765 8.682822 8.688878 8.694931 8.700983 8.707034 8.713082 8.719129 8.725175 8.731218 8.737260 8.743301 8.749340 8.755377 8.761412 8.767446 8.773478 8.779509 8.785537 8.791565 8.797590 8.803614 8.809636 8.815657 8.821676 8.833709 8.839723 8.845736 8.851747 8.857756 8.863764 8.869770 8.875774 8.881777 8.887778 8.893777 8.899775 8.905771 8.911766 8.917759 8.923750 8.929740 8.935728 8.941715 8.947700 8.953683 8.959665 8.965645 8.971624 8.977601 8.983576 8.989550 8.995522 9.001492 9.007461 9.013429 9.019395 9.025359 9.031321 9.037282 9.043242 9.049200 9.055156 9.061110 9.067063 9.073015 9.078965 9.084913 9.090860 9.096805 9.102749 9.108691 9.114631 9.120570 9.132443 9.138377 9.144310 9.150241 9.156170 9.162098 9.168025 9.173949 9.179873 9.185794 9.191714 9.197633 9.203550 9.209465 9.215379 9.221292 9.227203 9.233112 9.239019 9.244926 9.250830 9.256733 9.262635 9.268535 9.274433 9.280330 9.286226 9.292119 9.298012 9.303902 9.309792 9.315679 9.321566 9.327450 9.333333 9.339215 9.345095 9.350974 9.356851 9.362726 9.368600 9.374472 9.380343 9.386213 9.392081 9.397947 9.403812 9.409675 9.415537 9.427256 9.433114 9.438970 9.444824 9.450677 9.456528 9.462378 9.468226 9.474073 9.479918 9.485762 9.491604 9.497445 9.503284 9.509122 9.514959 9.520793 9.526627 9.532459 9.538289 9.544118 9.549945 9.555771 9.561596 9.567419 9.573240 9.579060 9.584879 9.590696 9.596511 9.602325 9.608138 9.613949 9.619759 9.625567 9.631374 9.637179 9.642983 9.648785 9.654586 9.660386 9.666184 9.671980 9.677775 9.683569 9.689361 9.695151 9.700941 9.706728 9.718300 9.724083 9.729865 9.735645 9.741424 9.747202 9.752978 9.758753 9.764526 9.770298 9.776068 9.781837 9.787605 9.793371 9.799135 9.804899 9.810660 9.816421 9.822180 9.827937 9.833693 9.839448 9.845201 9.850953 9.856703 9.862452 9.868199 9.873945 9.879690 9.885433 9.891175 9.896915 9.902654 9.908392 9.914128 9.919862 9.925596 9.931328 9.937058 9.942787 9.948515 9.954241 9.959966 9.965689 9.971411 9.977132 9.982851 9.988569 9.994285 10.005714 10.011426 10.017137 10.022846 10.028554 10.034261 10.039966 10.045670 10.051372 10.057073 10.062773 10.068471 10.074168 10.079863 10.085557 10.091250 10.096941 10.102631 10.108320 10.114007 10.119693 10.125377 10.131060 10.136742 10.142422 10.148101 10.153779 10.159455 10.165130 10.170803 10.176475 10.182146 10.187816 10.193484 10.199150 10.204815 10.210479 10.216142 10.221803 10.227463 10.233121 10.238778 10.244434 10.250088 10.255741 10.261393 10.267043 10.272692 10.278340 10.289631 10.295275 10.300917 10.306558 10.312197 10.317835 10.323472 10.329108 10.334742 10.340375 10.346006 10.351636 10.357265 10.362892 10.368518 10.374143 10.379767 10.385389 10.391010 10.396629 10.402247 10.407864 10.413479 10.419093 10.424706 10.430318 10.435928 10.441537 10.447144 10.452750 10.458355 10.463959 10.469561 10.475162 10.480761 10.486360 10.491957 10.497552 10.503147 10.508740 10.514331 10.519922 10.525511 10.531099 10.536685 10.542270 10.547854 10.553437 10.559018 10.570176 10.575754 10.581330 10.586904 10.592478 10.598050 10.603621 10.609190 10.614759 10.620326 10.625891 10.631456 10.637019 10.642581 10.648141 10.653700 10.659258 10.664815 10.670370 10.675924 10.681477 10.687028 10.692579 10.698128 10.703675 10.709222 10.714767 10.720310 10.725853 10.731394 10.736934 10.742473 10.748010 10.753546 10.759081 10.764615 10.770147 10.775678 10.781208 10.786737 10.792264 10.797790 10.803315 10.808838 10.814360 10.819881 10.825401 10.830919 10.836437 10.847467 10.852981 10.858493 10.864004 10.869513 10.875022 10.880529 10.886034 10.891539 10.897042 10.902545 10.908045 10.913545 10.919043 10.924541 10.930036 10.935531 10.941024 10.946517 10.952007 10.957497 10.962986 10.968473 10.973959 10.979443 10.984927 10.990409 10.995890 11.001370 11.006848 11.012326 11.017802 11.023277 11.028750 11.034223 11.039694 11.045164 11.050632 11.056100 11.061566 11.067031 11.072495 11.077957 11.083419 11.088879 11.094338 11.099795 11.105252 11.110707 11.121614 11.127065 11.132516 11.137965 11.143413 11.148860 11.154305 11.159750 11.165193 11.170635 11.176075 11.181515 11.186953 11.192390 11.197826 11.203261 11.208694 11.214126 11.219557 11.224987 11.230416 11.235843 11.241270 11.246695 11.252119 11.257541 11.262963 11.268383 11.273802 11.279220 11.284637 11.290052 11.295466 11.300880 11.306291 11.311702 11.317112 11.322520 11.327927 11.333333 11.338738 11.344142 11.349544 11.354945 11.360346 11.365744 11.371142 11.376539 11.381934 11.392721 11.398113 11.403504 11.408893 11.414282 11.419669 11.425055 11.430439 11.435823 11.441206 11.446587 11.451967 11.457346 11.462724 11.468100 11.473476 11.478850 11.484223 11.489595 11.494966 11.500336 11.505704 11.511071 11.516438 11.521803 11.527166 11.532529 11.537891 11.543251 11.548610 11.553968 11.559325 11.564681 11.570035 11.575389 11.580741 11.586092 11.591442 11.596791 11.602139 11.607486 11.612831 11.618175 11.623518 11.628860 11.634201 11.639541 11.644879 11.650217 11.660888 11.666222 11.671555 11.676887 11.682217 11.687547 11.692875 11.698202 11.703528 11.708853 11.714177 11.719500 11.724821 11.730142 11.735461 11.740779 11.746096 11.751412 11.756727 11.762040 11.767353 11.772664 11.777974 11.783284 11.788592 11.793898 11.799204 11.804509 11.809812 11.815115 11.820416 11.825716 11.831015 11.836313 11.841610 11.846906 11.852200 11.857494 11.862786 11.868078 11.873368 11.878657 11.883945 11.889232 11.894517 11.899802 11.905085 11.910368 11.915649 11.926208 11.931486 11.936763 11.942039 11.947314 11.952587 11.957860 11.963131 11.968401 11.973671 11.978939 11.984206 11.989471 11.994736 12.000000 12.005263 12.010524 12.015785 12.021044 12.026302 12.031559 12.036815 12.042070 12.047324 12.052577 12.057829 12.063079 12.068329 12.073577 12.078825 12.084071 12.089316 12.094560 12.099803 12.105045 12.110286 12.115526 12.120765 12.126002 12.131239 12.136474 12.141709 12.146942 12.152175 12.157406 12.162636 12.167865 12.173093 12.178320 12.188770 12.193994 12.199217 12.204438 12.209659 12.214878 12.220097 12.225314 12.230530 12.235745 12.240959 12.246172 12.251384 12.256595 12.261805 12.267014 12.272222 12.277428 12.282634 12.287838 12.293042 12.298244 12.303446 12.308646 12.313845 12.319044 12.324241 12.329437 12.334632 12.339826 12.345019 12.350211 12.355402 12.360592 12.365780 12.370968 12.376155 12.381340 12.386525 12.391709 12.396891 12.402072 12.407253 12.412432 12.417611 12.422788 12.427964 12.433139 12.438313 12.448659 12.453830 12.459000 12.464169 12.469337 12.474504 12.479669 12.484834 12.489998 12.495161 12.500323 12.505483 12.510643 12.515802 12.520959 12.526116 12.531271 12.536426 12.541579 12.546732 12.551883 12.557034 12.562183 12.567332 12.572479 12.577625 12.582771 12.587915 12.593058 12.598200 12.603342 12.608482 12.613621 12.618759 12.623896 12.629033 12.634168 12.639302 12.644435 12.649567 12.654698 12.659828 12.664957 12.670085 12.675212 12.680338 12.685463 12.690587 12.695710 12.705953 12.711073 12.716192 12.721310 12.726427 12.731543 12.736658 12.741772 12.746885 12.751997 12.757108 12.762218 12.767327 12.772434 12.777541 12.782647 12.787752 12.792856 12.797959 12.803061 12.808162 12.813262 12.818361 12.823459 12.828556 12.833652 12.838747 12.843841 12.848934 12.854026 12.859117 12.864207 12.869296 12.874384 12.879471 12.884557 12.889642 12.894726 12.899809 12.904892 12.909973 12.915053 12.920132 12.925210 12.930287 12.935364 12.940439 12.945513 12.950587 12.960730 12.965801 12.970870 12.975938 12.981006 12.986072 12.991138 12.996202 13.001266 13.006328 13.011390 13.016451 13.021510 13.026569 13.031627 13.036683 13.041739 13.046794 13.051848 13.056901 13.061952 13.067003 13.072053 13.077102 13.082150 13.087197 13.092243 13.097289 13.102333 13.107376 13.112418 13.117460 13.122500 13.127539 13.132578 13.137615 13.142652 13.147687 13.152722 13.157755 13.162788 13.167820 13.172850 13.177880 13.182909 13.187937 13.192964 13.197990 13.203015 13.213062 13.218084 13.223106 13.228126 13.233145 13.238164 13.243181 13.248197 13.253213 13.258228 13.263241 13.268254 13.273266 13.278276 13.283286 13.288295 13.293303 13.298310 13.303316 13.308322 13.313326 13.318329 13.323331 13.328333 13.333333 13.338333 13.343331 13.348329 13.353326 13.358322 13.363316 13.368310 13.373303 13.378295 13.383287 13.388277 13.393266 13.398254 13.403242 13.408228 13.413214 13.418198 13.423182 13.428165 13.433147 13.438127 13.443107 13.448086 13.453065 13.463018 13.467993 13.472968 13.477941 13.482914 13.487885 13.492856 13.497826 13.502795 13.507763 13.512730 13.517696 13.522661 13.527626 13.532589 13.537551 13.542513 13.547474 13.552433 13.557392 13.562350 13.567307 13.572263 13.577218 13.582172 13.587126 13.592078 13.597030 13.601980 13.606930 13.611879 13.616826 13.621773 13.626719 13.631665 13.636609 13.641552 13.646495 13.651436 13.656377 13.661316 13.666255 13.671193 13.676130 13.681066 13.686001 13.690936 13.695869 13.700801 13.710664 13.715594 13.720522 13.725450 13.730378 13.735304 13.740229 13.745153 13.750077 13.755000 13.759921 13.764842 13.769762 13.774681 13.779599 13.784516 13.789433 13.794348 13.799263 13.804177 13.809089 13.814001 13.818912 13.823822 13.828732 13.833640 13.838548 13.843454 13.848360 13.853265 13.858169 13.863072 13.867974 13.872875 13.877776 13.882675 13.887574 13.892471 13.897368 13.902264 13.907159 13.912054 13.916947 13.921839 13.926731 13.931622 13.936512 13.941401 13.946289 13.956062 13.960948 13.965832 13.970716 13.975599 13.980481 13.985362 13.990242 13.995122 14.000000 14.004878 14.009754 14.014630 14.019505 14.024379 14.029253 14.034125 14.038997 14.043867 14.048737 14.053606 14.058474 14.063341 14.068208 14.073073 14.077938 14.082801 14.087664 14.092526 14.097387 14.102248 14.107107 14.111966 14.116824 14.121680 14.126536 14.131392 14.136246 14.141099 14.145952 14.150803 14.155654 14.160504 14.165353 14.170202 14.175049 14.179896 14.184742 14.189586 14.199274 14.204116 14.208957 14.213798 14.218638 14.223477 14.228315 14.233152 14.237988 14.242824 14.247659 14.252492 14.257325 14.262157 14.266989 14.271819 14.276649 14.281478 14.286305 14.291132 14.295959 14.300784 14.305609 14.310432 14.315255 14.320077 14.324898 14.329719 14.334538 14.339357 14.344175 14.348992 14.353808 14.358623 14.363437 14.368251 14.373064 14.377876 14.382687 14.387497 14.392307 14.397115 14.401923 14.406730 14.411536 14.416341 14.421146 14.425949 14.430752 14.440355 14.445156 14.449955 14.454754 14.459551 14.464348 14.469145 14.473940 14.478734 14.483528 14.488321 14.493113 14.497904 14.502694 14.507484 14.512273 14.517061 14.521848 14.526634 14.531419 14.536204 14.540988 14.545771 14.550553 14.555334 14.560115 14.564894 14.569673 14.574451 14.579229 14.584005 14.588781 14.593555 14.598329 14.603102 14.607875 14.612646 14.617417 14.622187 14.626956 14.631724 14.636492 14.641258 14.646024 14.650789 14.655553 14.660317 14.665079 14.669841 14.679362 14.684122 14.688880 14.693638 14.698395 14.703151 14.707906 14.712661 14.717414 14.722167 14.726919 14.731671 14.736421 14.741171 14.745920 14.750668 14.755415 14.760161 14.764907 14.769652 14.774396 14.779139 14.783882 14.788623 14.793364 14.798104 14.802843 14.807582 14.812320 14.817056 14.821793 14.826528 14.831262 14.835996 14.840729 14.845461 14.850192 14.854923 14.859652 14.864381 14.869109 14.873837 14.878563 14.883289 14.888014 14.892738 14.897462 14.902184 14.906906 14.916347 14.921067 14.925785 14.930503 14.935220 14.939936 14.944652 14.949367 14.954080 14.958794 14.963506 14.968217 14.972928 14.977638 14.982347 14.987056 14.991764 14.996470 15.000000 15.000500 15.001000 15.001500 15.002000 15.002500 15.003000 15.003500 15.004000 15.004500 15.005000 15.005500 15.006000 15.006500 15.007000 15.007500 15.008000 15.008500 15.009000 15.009500 15.010000 15.010500 15.011000 15.011500 15.012000 15.012500 15.013000 15.013500 15.014000 15.014500 15.015000 15.015500 15.016000 15.016500 15.017000 15.017500 15.018000 15.018500 15.019000 15.019500 15.020000 15.020500 15.021000 15.021500 15.022000 15.022500 15.023000 15.023500 15.024000 15.024500 15.025000 15.025500 15.026000 15.026500 15.027000 15.027500 15.028000 15.028500 15.029000 15.029500 15.030000 15.030500 15.031000 15.031500 15.032000 15.032500 15.033000 15.033500 15.034000 15.034500 15.035000 15.035500 15.036000 15.036500 15.037000 15.037500 15.038000 15.038500 15.039000 15.039500 15.040000 15.040500 15.041000 15.041500 15.042000 15.042500 15.043000 15.043500 15.044000 15.044500 15.045000 15.045500 15.046000 15.046500 15.047000 15.047500 15.048000 15.048500 15.049000 15.049500 15.052892 15.057589 15.062284 15.066980 15.071674 15.076368 15.081061 15.085753 15.090444 15.095134 15.099824 15.104513 15.109201 15.113889 15.118575 15.123261 15.127946 15.132631 15.137314 15.141997 15.151360 15.156041 15.160721 15.165400 15.170078 15.174755 15.179432 15.184108 15.188783 15.193457 15.198131 15.202804 15.207476 15.212147 15.216817 15.221487 15.226156 15.230824 15.235492 15.240159 15.244825 15.249490 15.254154 15.258818 15.263481 15.268143 15.272804 15.277465 15.282125 15.286784 15.291442 15.296100 15.300757 15.305413 15.310068 15.314723 15.319376 15.324029 15.328682 15.333333 15.337984 15.342634 15.347283 15.351932 15.356580 15.361227 15.365873 15.370519 15.375163 15.384451 15.389093 15.393735 15.398376 15.403016 15.407656 15.412294 15.416932 15.421570 15.426206 15.430842 15.435477 15.440111 15.444745 15.449378 15.454010 15.458641 15.463271 15.467901 15.472530 15.477159 15.481786 15.486413 15.491039 15.495664 15.500289 15.504913 15.509536 15.514158 15.518780 15.523401 15.528021 15.532640 15.537259 15.541877 15.546494 15.551111 15.555726 15.560341 15.564956 15.569569 15.574182 15.578794 15.583405 15.588016 15.592626 15.597235 15.601843 15.606451 15.615664 15.620269 15.624874 15.629478 15.634081 15.638684 15.643286 15.647887 15.652487 15.657087 15.661685 15.666284 15.670881 15.675478 15.680074 15.684669 15.689263 15.693857 15.698450 15.703042 15.707634 15.712225 15.716815 15.721404 15.725993 15.730581 15.735168 15.739755 15.744340 15.748925 15.753510 15.758093 15.762676 15.767258 15.771840 15.776421 15.781001 15.785580 15.790159 15.794736 15.799313 15.803890 15.808466 15.813041 15.817615 15.822188 15.826761 15.831333 15.835905 15.845045 15.849614 15.854183 15.858751 15.863318 15.867884 15.872450 15.877015 15.881579 15.886143 15.890705 15.895268 15.899829 15.904390 15.908950 15.913509 15.918067 15.922625 15.927182 15.931739 15.936294 15.940849 15.945404 15.949957 15.954510 15.959062 15.963614 15.968165 15.972715 15.977264 15.981813 15.986360 15.990908 15.995454 16.000000 16.004545 16.009089 16.013633 16.018176 16.022718 16.027260 16.031801 16.036341 16.040881 16.045419 16.049957 16.054495 16.059032 16.063567 16.072637 16.077171 16.081704 16.086237 16.090769 16.095300 16.099830 16.104360 16.108889 16.113417 16.117945 16.122472 16.126998 16.131523 16.136048 16.140572 16.145096 16.149618 16.154140 16.158662 16.163182 16.167702 16.172222 16.176740 16.181258 16.185775 16.190292 16.194808 16.199323 16.203837 16.208351 16.212864 16.217376 16.221888 16.226399 16.230909 16.235419 16.239928 16.244436 16.248944 16.253450 16.257957 16.262462 16.266967 16.271471 16.275975 16.280477 16.284979 16.289481 16.298481 16.302981 16.307479 16.311977 16.316475 16.320971 16.325467 16.329962 16.334457 16.338951 16.343444 16.347936 16.352428 16.356919 16.361410 16.365900 16.370389 16.374877 16.379365 16.383852 16.388339 16.392824 16.397309 16.401794 16.406277 16.410760 16.415243 16.419724 16.424205 16.428686 16.433165 16.437644 16.442123 16.446600 16.451077 16.455553 16.460029 16.464504 16.468978 16.473452 16.477925 16.482397 16.486869 16.491340 16.495810 16.500279 16.504748 16.509216 16.513684 16.522617 16.527083 16.531548 16.536012 16.540475 16.544938 16.549400 16.553862 16.558323 16.562783 16.567243 16.571702 16.576160 16.580617 16.585074 16.589530 16.593986 16.598441 16.602895 16.607349 16.611802 16.616254 16.620706 16.625156 16.629607 16.634056 16.638505 16.642954 16.647401 16.651848 16.656295 16.660740 16.665185 16.669629 16.674073 16.678516 16.682959 16.687400 16.691841 16.696282 16.700721 16.705160 16.709599 16.714037 16.718474 16.722910 16.727346 16.731781 16.736216 16.745083 16.749515 16.753947 16.758378 16.762809 16.767239 16.771668 16.776097 16.780525 16.784952 16.789379 16.793805 16.798230 16.802655 16.807079 16.811502 16.815925 16.820347 16.824769 16.829189 16.833610 16.838029 16.842448 16.846866 16.851284 16.855701 16.860117 16.864533 16.868948 16.873362 16.877776 16.882189 16.886601 16.891013 16.895424 16.899835 16.904244 16.908654 16.913062 16.917470 16.921877 16.926284 16.930690 16.935095 16.939500 16.943904 16.948308 16.952710 16.957113 16.965915 16.970315 16.974715 16.979114 16.983512 16.987910 16.992307 16.996703 17.001099 17.005494 17.009888 17.014282 17.018676 17.023068 17.027460 17.031851 17.036242 17.040632 17.045022 17.049410 17.053798 17.058186 17.062573 17.066959 17.071345 17.075730 17.080114 17.084498 17.088881 17.093263 17.097645 17.102026 17.106407 17.110787 17.115166 17.119545 17.123923 17.128300 17.132677 17.137053 17.141429 17.145803 17.150178 17.154551 17.158924 17.163297 17.167668 17.172040 17.176410 17.185149 17.189518 17.193886 17.198253 17.202620 17.206986 17.211352 17.215716 17.220081 17.224444 17.228807 17.233170 17.237532 17.241893 17.246253 17.250613 17.254972 17.259331 17.263689 17.268046 17.272403 17.276759 17.281115 17.285470 17.289824 17.294178 17.298531 17.302883 17.307235 17.311586 17.315937 17.320287 17.324636 17.328985 17.333333 17.337681 17.342028 17.346374 17.350720 17.355065 17.359409 17.363753 17.368096 17.372439 17.376781 17.381122 17.385463 17.389803 17.394143 17.402820 17.407158 17.411495 17.415831 17.420167 17.424502 17.428837 17.433171 17.437504 17.441837 17.446169 17.450501 17.454832 17.459162 17.463492 17.467821 17.472150 17.476478 17.480805 17.485132 17.489458 17.493783 17.498108 17.502432 17.506756 17.511079 17.515402 17.519723 17.524045 17.528365 17.532685 17.537005 17.541324 17.545642 17.549960 17.554277 17.558593 17.562909 17.567224 17.571539 17.575853 17.580166 17.584479 17.588791 17.593103 17.597414 17.601724 17.606034 17.610343 17.618960 17.623267 17.627574 17.631880 17.636186 17.640491 17.644795 17.649099 17.653402 17.657705 17.662007 17.666308 17.670609 17.674909 17.679209 17.683508 17.687806 17.692104 17.696402 17.700698 17.704994 17.709290 17.713585 17.717879 17.722173 17.726466 17.730758 17.735050 17.739341 17.743632 17.747922 17.752212 17.756501 17.760789 17.765077 17.769364 17.773651 17.777937 17.782222 17.786507 17.790791 17.795075 17.799358 17.803640 17.807922 17.812203 17.816484 17.820764 17.825043 17.833601 17.837878 17.842156 17.846432 17.850708 17.854984 17.859258 17.863533 17.867806 17.872079 17.876352 17.880624 17.884895 17.889166 17.893436 17.897705 17.901974 17.906243 17.910510 17.914778 17.919044 17.923310 17.927576 17.931841 17.936105 17.940369 17.944632 17.948894 17.953156 17.957418 17.961679 17.965939 17.970199 17.974458 17.978716 17.982974 17.987231 17.991488 17.995744 18.000000 18.004255 18.008509 18.012763 18.017017 18.021269 18.025522 18.029773 18.034024 18.038274 18.046774 18.051022 18.055270 18.059518 18.063765 18.068011 18.072257 18.076502 18.080747 18.084991 18.089235 18.093478 18.097720 18.101962 18.106203 18.110444 18.114684 18.118923 18.123162 18.127401 18.131638 18.135876 18.140112 18.144348 18.148584 18.152819 18.157053 18.161287 18.165520 18.169753 18.173985 18.178217 18.182448 18.186678 18.190908 18.195137 18.199366 18.203594 18.207821 18.212048 18.216275 18.220501 18.224726 18.228951 18.233175 18.237399 18.241622 18.245844 18.250066 18.258508 18.262728 18.266948 18.271167 18.275386 18.279604 18.283821 18.288038 18.292254 18.296470 18.300685 18.304900 18.309114 18.313327 18.317540 18.321752 18.325964 18.330175 18.334386 18.338596 18.342806 18.347015 18.351223 18.355431 18.359638 18.363845 18.368051 18.372257 18.376462 18.380666 18.384870 18.389074 18.393277 18.397479 18.401681 18.405882 18.410082 18.414282 18.418482 18.422681 18.426879 18.431077 18.435275 18.439471 18.443667 18.447863 18.452058 18.456253 18.460447 18.468833 18.473025 18.477217 18.481408 18.485599 18.489789 18.493978 18.498167 18.502356 18.506544 18.510731 18.514918 18.519104 18.523290 18.527475 18.531660 18.535844 18.540027 18.544210 18.548393 18.552574 18.556756 18.560936 18.565117 18.569296 18.573475 18.577654 18.581832 18.586009 18.590186 18.594363 18.598539 18.602714 18.606889 18.611063 18.615236 18.619410 18.623582 18.627754 18.631926 18.636097 18.640267 18.644437 18.648606 18.652775 18.656943 18.661111 18.665278 18.669444 18.677776 18.681941 18.686105 18.690269 18.694432 18.698595 18.702757 18.706919 18.711080 18.715241 18.719401 18.723561 18.727720 18.731878 18.736036 18.740193 18.744350 18.748506 18.752662 18.756817 18.760972 18.765126 18.769280 18.773433 18.777586 18.781738 18.785889 18.790040 18.794190 18.798340 18.802490 18.806638 18.810787 18.814934 18.819081 18.823228 18.827374 18.831520 18.835665 18.839809 18.843953 18.848097 18.852240 18.856382 18.860524 18.864665 18.868806 18.872946 18.877086 18.885364 18.889502 18.893639 18.897777 18.901913 18.906049 18.910185 18.914319 18.918454 18.922588 18.926721 18.930854 18.934986 18.939118 18.943249 18.947380 18.951510 18.955640 18.959769 18.963897 18.968025 18.972153 18.976280 18.980406 18.984532 18.988658 18.992783 18.996907 19.001031 19.005154 19.009277 19.013399 19.017521 19.021642 19.025763 19.029883 19.034003 19.038122 19.042240 19.046359 19.050476 19.054593 19.058710 19.062826 19.066941 19.071056 19.075170 19.079284 19.083398 19.091623 19.095735 19.099846 19.103957 19.108067 19.112177 19.116286 19.120394 19.124503 19.128610 19.132717 19.136824 19.140930 19.145036 19.149141 19.153245 19.157349 19.161453 19.165556 19.169658 19.173760 19.177861 19.181962 19.186063 19.190162 19.194262 19.198361 19.202459 19.206557 19.210654 19.214751 19.218847 19.222943 19.227038 19.231133 19.235227 19.239320 19.243414 19.247506 19.251598 19.255690 19.259781 19.263872 19.267962 19.272051 19.276140 19.280229 19.284317 19.288404 19.296578 19.300664 19.304749 19.308834 19.312919 19.317003 19.321086 19.325169 19.329251 19.333333 19.337415 19.341496 19.345576 19.349656 19.353735 19.357814 19.361892 19.365970 19.370047 19.374124 19.378200 19.382276 19.386352 19.390426 19.394501 19.398574 19.402648 19.406720 19.410793 19.414864 19.418935 19.423006 19.427076 19.431146 19.435215 19.439284 19.443352 19.447420 19.451487 19.455554 19.459620 19.463686 19.467751 19.471815 19.475879 19.479943 19.484006 19.488069 19.492131 19.500254 19.504314 19.508375 19.512434 19.516493 19.520552 19.524610 19.528668 19.532725 19.536781 19.540838 19.544893 19.548948 19.553003 19.557057 19.561111 19.565164 19.569216 19.573268 19.577320 19.581371 19.585422 19.589472 19.593522 19.597571 19.601619 19.605668 19.609715 19.613762 19.617809 19.621855 19.625901 19.629946 19.633991 19.638035 19.642078 19.646122 19.650164 19.654206 19.658248 19.662289 19.666330 19.670370 19.674410 19.678449 19.682488 19.686526 19.690564 19.694601 19.702674 19.706710 19.710745 19.714780 19.718814 19.722848 19.726881 19.730914 19.734946 19.738978 19.743009 19.747040 19.751071 19.755100 19.759130 19.763159 19.767187 19.771215 19.775242 19.779269 19.783296 19.787322 19.791347 19.795372 19.799396 19.803420 19.807444 19.811467 19.815489 19.819511 19.823533 19.827554 19.831574 19.835595 19.839614 19.843633 19.847652 19.851670 19.855688 19.859705 19.863721 19.867738 19.871753 19.875768 19.879783 19.883797 19.887811 19.891824 19.895837 19.903861 19.907873 19.911884 19.915894 19.919904 19.923913 19.927922 19.931930 19.935938 19.939946 19.943953 19.947959 19.951965 19.955971 19.959976 19.963981 19.967985 19.971988 19.975991 19.979994 19.983996 19.987998
