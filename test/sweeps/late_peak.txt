1 28 44 49 44 38 30 23 16 -1 -24 -47 -59 -57 -44 -22 -4 11 17 27 41 51 56 45 24 -2 -26 -39 -44 -40 -39 -37 -33 -19 3 29 50 57 51 37 24 10 1 -11 -27 -46 -56 -58 -42 -20 5 25 33 34 38 44 46 38 19 -9 -33 -49 -53 -46 -35 -24 -19 -7 9 32 51 60 56 36 15 -5 -18 -24 -36 -43 -51 -52 -37 -13 13 36 45 44 40 37 32 24 8 -17 -39 -57 -58 -48 -30 -12 2 11 21 36 49 57 50 31 2 -20 -34 -39 -38 -40 -41 -37 -24 -4 26 45 56 53 38 25 15 6 -7 -26 -44 -57 -58 -43 -19 4 19 28 32 38 46 50 41 19 -10 -34 -46 -48 -43 -35 -30 -23 -9 11 36 55 61 52 32 11 -3 -11 -22 -35 -47 -53 -52 -32 -7 21 37 43 43 39 37 37 23 5 -23 -47 -57 -54 -40 -24 -10 -4 9 25 45 55 57 42 19 -5 -23 -31 -36 -39 -43 -44 -37 -16 10 38 51 52 44 33 25 15 3 -14 -38 -57 -59 -50 -28 -8 7 20 27 38 47 53 48 28 1 -27 -41 -47 -43 -37 -33 -30 -15 3 30 52 60 53 38 19 4 -8 -18 -30 -46 -58 -55 -37 -10 15 32 37 40 39 41 41 28 6 -22 -45 -54 -51 -39 -26 -15 -7 6 25 45 60 60 44 17 -2 -19 -28 -33 -39 -46 -48 -38 -15 15 37 48 47 40 33 29 18 5 -18 -42 -56 -58 -45 -25 -7 8 18 26 40 52 55 45 21 -8 -31 -40 -43 -40 -37 -38 -28 -12 12 38 56 56 45 29 15 4 -6 -21 -38 -53 -58 -49 -23 -1 21 32 36 39 43 46 38 20 -11 -34 -51 -51 -43 -32 -24 -15 -4 15 38 55 62 50 25 6 -13 -21 -29 -38 -48 -53 -46 -23 6 32 44 45 41 37 32 25 12 -12 -37 -56 -59 -48 -29 -12 1 11 23 38 51 56 48 24 -3 -26 -36 -39 -40 -41 -43 -34 -15 10 38 52 55 46 29 18 11 -2 -19 -42 -56 -59 -45 -23 0 17 25 31 40 46 47 41 15 -11 -37 -49 -48 -40 -32 -27 -19 -4 18 42 59 59 45 25 4 -9 -19 -29 -39 -52 -54 -40 -17 12 32 40 42 40 38 36 25 6 -21 -45 -56 -53 -39 -23 -10 1 12 28 48 59 56 37 11 -14 -28 -33 -37 -41 -44 -43 -27 -2 28 47 51 48 36 24 18 8 -11 -33 -52 -59 -51 -31 -7 7 19 27 33 48 53 45 25 -4 -29 -44 -46 -42 -36 -33 -25 -10 12 38 57 58 46 27 9 -4 -13 -24 -42 -53 -57 -43 -19 9 26 37 39 39 40 40 30 7 -20 -47 -55 -53 -39 -23 -16 -7 9 28 48 59 54 35 9 -9 -24 -29 -37 -43 -50 -45 -26 1 27 46 50 44 34 28 22 7 -13 -38 -56 -60 -48 -29 -7 7 16 26 38 52 55 43 17 -9 -32 -43 -42 -41 -38 -35 -24 -5 21 47 59 53 39 22 10 0 -14 -30 -47 -60 -55 -31 -5 16 29 33 38 42 45 39 21 -6 -35 -49 -53 -44 -32 -23 -15 -1 20 41 59 59 45 20 -2 -14 -23 -32 -42 -51 -50 -37 -10 20 40 46 41 39 33 28 18 -4 -31 -52 -59 -51 -31 -12 1 10 21 37 52 57 45 20 -7 -27 -37 -38 -41 -41 -39 -32 -9 19 46 56 51 38 24 15 5 -9 -30 -50 -59 -52 -34 -6 14 25 31 37 46 49 42 19 -10 -36 -51 -49 -41 -34 -28 -19 -3 24 47 59 56 38 16 -1 -12 -21 -32 -46 -53 -52 -30 -2 23 39 41 40 41 38 32 15 -15 -40 -56 -56 -44 -27 -9 0 10 26 46 57 57 38 10 -14 -28 -34 -37 -41 -45 -41 -24 6 34 51 51 43 33 23 16 1 -19 -42 -61 -59 -42 -19 2 18 24 33 42 50 49 32 2 -25 -42 -47 -42 -37 -32 -25 -11 13 39 57 59 43 25 6 -4 -13 -26 -45 -56 -52 -35 -10 18 36 37 40 38 43 36 20 -7 -39 -55 -54 -45 -29 -18 -7 4 23 46 60 57 39 13 -10 -24 -29 -36 -45 -48 -44 -25 4 32 49 50 41 32 27 19 4 -22 -44 -58 -56 -39 -16 0 12 23 32 46 56 49 27 -3 -26 -41 -42 -41 -37 -36 -28 -7 19 44 57 54 39 20 8 -2 -14 -33 -51 -59 -51 -28 0 21 33 34 40 44 44 34 10 -19 -43 -56 -50 -36 -27 -18 -9 10 31 53 62 51 28 3 -14 -22 -32 -39 -49 -52 -36 -12 20 39 45 43 36 34 27 15 -10 -36 -57 -58 -45 -26 -8 5 13 27 45 56 53 36 8 -19 -34 -40 -39 -41 -40 -36 -17 12 40 55 54 41 24 16 5 -7 -28 -50 -63 -56 -33 -6 13 27 32 38 45 49 39 14 -16 -39 -52 -46 -36 -32 -24 -13 6 34 54 62 49 27 7 -8 -19 -26 -41 -52 -56 -37 -8 19 35 43 40 38 37 31 15 -11 -38 -56 -54 -43 -24 -9 -2 12 29 48 59 55 31 3 -19 -30 -37 -40 -45 -45 -35 -11 19 45 53 49 36 27 17 8 -11 -34 -56 -62 -46 -23 -1 13 24 29 42 53 50 33 3 -25 -42 -46 -41 -37 -32 -25 -7 20 46 58 56 38 17 4 -7 -18 -36 -53 -59 -47 -23 6 28 38 39 41 41 39 28 2 -28 -50 -56 -46 -30 -18 -11 4 21 43 59 57 38 12 -10 -24 -30 -37 -44 -50 -41 -20 11 36 48 47 37 30 26 13 -6 -32 -54 -61 -49 -26 -7 8 17 29 41 54 54 36 6 -23 -41 -43 -40 -39 -36 -30 -11 17 45 58 54 37 21 6 -3 -14 -34 -51 -60 -47 -21 7 25 34 36 39 47 43 28 -2 -33 -50 -52 -43 -30 -23 -15 3 23 49 62 55 35 9 -10 -20 -27 -38 -50 -52 -40 -10 19 39 47 41 37 35 27 14 -13 -40 -57 -60 -42 -19 -5 7 18 32 50 58 49 26 -4 -28 -38 -40 -39 -41 -40 -28 1 31 51 56 44 27 20 9 -6 -23 -46 -59 -55 -34 -6 14 26 30 37 46 49 36 12 -19 -44 -51 -43 -36 -28 -21 -8 15 42 59 58 39 18 -2 -11 -19 -33 -51 -55 -47 -23 8 34 41 41 38 38 31 22 -6 -35 -54 -57 -46 -25 -11 -2 10 27 49 61 52 29 -1 -22 -33 -35 -37 -43 -43 -32 -2 27 48 54 44 34 23 14 0 -24 -47 -59 -55 -35 -8 9 21 27 39 49 53 39 12 -21 -41 -48 -43 -36 -34 -26 -10 18 45 59 56 36 16 2 -8 -20 -35 -54 -58 -45 -15 12 31 38 39 39 41 36 17 -13 -42 -56 -53 -37 -22 -12 -3 13 36 54 58 45 21 -6 -20 -30 -34 -41 -48 -44 -21 9 39 49 47 38 30 26 14 -9 -33 -55 -60 -44 -21 -2 10 20 33 48 57 49 23 -8 -29 -41 -40 -38 -37 -34 -21 5 33 54 57 43 26 10 -1 -14 -30 -48 -60 -52 -26 5 25 33 37 40 45 43 28 -6 -34 -51 -52 -41 -29 -21 -10 7 30 54 62 49 25 0 -13 -21 -32 -41 -51 -50 -27 4 32 46 45 40 34 32 19 -6 -31 -54 -61 -46 -25 -6 4 16 30 49 57 49 27 -5 -27 -39 -39 -39 -39 -38 -25 2 37 54 53 42 27 17 5 -11 -31 -55 -61 -49 -23 3 19 27 34 42 49 45 24 -8 -35 -50 -47 -38 -29 -22 -15 10 36 58 60 42 18 -1 -9 -22 -34 -49 -56 -44 -17 13 35 42 42 38 38 32 16 -14 -43 -56 -56 -37 -19 -8 5 18 38 55 59 42 13 -15 -28 -34 -37 -44 -46 -36 -13 21 46 54 47 33 23 15 3 -18 -45 -62 -54 -34 -9 11 21 29 39 50 53 36 4 -25 -43 -45 -40 -34 -30 -23 -1 27 54 60 49 27 7 -3 -14 -29 -47 -57 -51 -28 3 29 37 38 38 42 39 22 -9 -36 -56 -55 -40 -25 -13 -4 12 37 55 58 45 16 -10 -25 -30 -36 -45 -50 -39 -14 18 43 50 43 35 29 20 5 -20 -48 -60 -56 -32 -8 6 16 25 42 54 52 33 3 -26 -40 -42 -37 -38 -34 -23 2 31 54 60 44 24 11 -1 -13 -32 -52 -59 -50 -21 8 26 34 38 40 45 39 17 -15 -42 -52 -46 -35 -26 -15 -4 17 45 60 57 35 10 -9 -21 -29 -38 -51 -52 -35 -4 28 44 47 40 32 31 20 -4 -31 -55 -60 -45 -23 -5 5 16 35 49 58 47 21 -11 -31 -38 -37 -39 -41 -35 -13 18 46 57 49 33 20 11 -1 -22 -46 -61 -56 -32 -3 17 26 31 40 49 47 28 -2 -35 -48 -47 -38 -30 -24 -12 8 37 58 58 42 18 -2 -14 -21 -37 -51 -55 -41 -10 20 39 42 40 37 37 28 3 -29 -53 -59 -46 -27 -10 0 9 29 50 62 50 23 -8 -24 -34 -36 -42 -46 -39 -18 17 44 54 48 35 25 14 3 -20 -47 -62 -53 -31 -5 14 23 32 41 53 47 27 -4 -35 -46 -45 -37 -32 -27 -15 12 42 60 56 39 14 1 -11 -22 -41 -54 -54 -35 -4 21 35 39 39 41 39 25 -2 -32 -54 -54 -40 -24 -13 -5 15 37 57 59 43 14 -12 -24 -31 -39 -45 -50 -36 -6 27 47 50 41 33 26 16 -4 -32 -55 -60 -46 -21 1 12 21 34 49 57 43 11 -19 -39 -43 -38 -37 -36 -28 -2 29 53 58 47 22 9 -1 -14 -33 -53 -60 -46 -16 12 29 34 37 43 45 37 9 -23 -51 -53 -44 -29 -20 -12 5 30 53 63 46 21 -4 -18 -25 -34 -48 -52 -44 -14 19 43 48 38 35 33 23 4 -27 -53 -62 -47 -23 -7 4 16 34 51 57 45 16 -14 -32 -38 -38 -41 -42 -33 -6 27 51 55 44 28 17 4 -12 -34 -54 -60 -45 -17 9 24 29 35 49 49 37 8 -25 -47 -49 -39 -32 -26 -17 4 32 57 61 45 19 -2 -13 -23 -36 -51 -55 -39 -8 24 40 41 37 38 33 24 -2 -35 -56 -56 -41 -20 -9 3 18 39 58 58 36 8 -19 -32 -35 -39 -44 -45 -26 5 37 53 51 36 26 17 7 -16 -42 -61 -57 -34 -8 12 23 29 41 52 50 28 -8 -36 -46 -44 -38 -32 -26 -10 19 48 60 52 30 10 -4 -13 -29 -48 -59 -50 -22 10 31 38 37 40 40 33 11 -26 -51 -57 -45 -29 -17 -7 7 32 54 61 46 17 -10 -24 -30 -39 -46 -50 -34 -5 28 49 48 38 31 23 13 -9 -40 -58 -59 -39 -15 6 16 25 41 52 53 32 -3 -31 -42 -42 -39 -36 -32 -15 16 46 59 48 32 14 2 -8 -27 -50 -58 -51 -23 8 28 33 37 42 45 36 11 -23 -48 -55 -43 -29 -21 -11 7 35 54 61 44 16 -8 -20 -27 -37 -49 -52 -33 0 29 46 45 37 33 29 14 -14 -43 -61 -54 -35 -11 2 12 27 45 55 50 24 -9 -32 -39 -37 -39 -42 -34 -8 25 51 56 44 27 14 5 -11 -32 -55 -60 -42 -14 13 24 32 38 46 49 29 -3 -35 -52 -47 -38 -29 -24 -7 17 48 61 54 31 6 -9 -17 -30 -46 -55 -50 -19 16 37 42 38 37 38 26 1 -31 -54 -58 -44 -22 -8 2 15 38 57 58 38 6 -20 -31 -34 -39 -44 -42 -22 14 42 54 47 33 22 14 -2 -27 -53 -59 -50 -19 3 18 25 36 48 52 37 6 -28 -45 -45 -40 -35 -29 -17 10 41 59 56 34 14 -2 -11 -27 -45 -60 -51 -23 13 34 40 38 38 42 33 5 -26 -51 -57 -42 -25 -14 -4 14 39 61 58 35 7 -16 -28 -33 -41 -51 -46 -21 12 41 51 43 34 27 20 1 -29 -53 -61 -45 -19 1 12 24 36 52 56 36 2 -26 -42 -39 -36 -37 -33 -14 14 47 60 52 31 13 2 -11 -30 -53 -62 -44 -13 14 30 37 36 45 44 29 -3 -35 -52 -50 -35 -23 -15 -4 22 48 62 51 28 -1 -16 -26 -34 -47 -53 -41 -9 25 45 45 40 32 28 17 -10 -41 -61 -55 -34 -10 1 11 26 48 57 50 18 -15 -33 -38 -38 -38 -41 -30 0 35 55 56 39 23 12 2 -19 -47 -61 -55 -29 0 21 27 34 43 50 39 10 -25 -48 -50 -39 -33 -26 -13 11 41 61 56 35 9 -8 -17 -30 -46 -56 -47 -17 16 38 44 37 36 36 24 -4 -38 -57 -54 -36 -18 -5 5 25 46 60 53 26 -7 -26 -35 -36 -41 -45 -34 -5 31 50 51 39 25 17 8 -17 -45 -61 -53 -29 -2 16 25 31 46 53 42 11 -24 -46 -46 -38 -33 -28 -17 10 43 61 55 30 9 -3 -12 -29 -49 -57 -46 -15 17 36 39 37 41 40 24 -6 -38 -58 -52 -34 -19 -9 4 27 53 63 46 19 -10 -24 -30 -37 -47 -49 -31 5 36 51 47 36 27 20 4 -24 -52 -64 -46 -20 2 14 23 37 54 56 32 -3 -32 -42 -41 -37 -37 -32 -9 24 53 59 46 25 8 0 -16 -38 -57 -58 -34 1 24 35 36 40 46 39 10 -23 -49 -54 -41 -27 -20 -8 11 43 61 57 32 3 -14 -24 -32 -45 -55 -42 -13 24 44 47 38 32 30 17 -11 -46 -62 -52 -29 -9 4 15 29 50 58 44 9 -23 -37 -38 -38 -42 -39 -19 14 47 59 47 27 15 7 -8 -34 -57 -60 -38 -7 16 26 32 40 48 45 19 -19 -44 -52 -42 -33 -26 -16 8 39 60 58 34 9 -9 -18 -27 -46 -56 -43 -16 22 40 42 37 37 35 20 -11 -43 -58 -51 -31 -13 -1 10 33 53 61 42 10 -20 -32 -35 -39 -45 -43 -17 19 47 54 43 27 21 10 -9 -38 -60 -57 -35 -6 15 22 29 43 53 43 14 -21 -45 -46 -38 -33 -30 -15 13 47 61 52 28 7 -5 -15 -32 -53 -58 -41 -6 25 37 39 38 41 36 13 -22 -49 -58 -42 -26 -12 -3 14 41 59 57 30 -2 -21 -28 -31 -43 -49 -38 -8 29 47 47 38 30 23 7 -20 -48 -62 -47 -20 0 13 21 38 53 53 32 -5 -34 -42 -39 -35 -35 -30 -3 30 57 59 37 19 6 -5 -25 -48 -61 -50 -20 13 30 34 36 43 44 29 -8 -41 -54 -46 -31 -21 -11 4 34 59 61 39 9 -12 -23 -28 -44 -54 -45 -16 20 45 45 38 31 31 17 -14 -45 -62 -53 -28 -8 5 16 36 53 56 36 1 -26 -36 -37 -38 -42 -36 -10 28 54 55 38 23 12 0 -21 -48 -60 -53 -22 8 25 32 36 48 48 28 -6 -41 -53 -45 -32 -27 -20 2 32 58 59 38 12 -7 -16 -29 -47 -55 -45 -16 21 41 42 38 36 36 17 -15 -48 -60 -48 -24 -11 2 15 38 57 56 31 -2 -26 -33 -36 -43 -46 -35 -4 35 52 51 35 25 16 2 -25 -53 -63 -46 -14 11 19 28 39 54 50 22 -15 -42 -48 -37 -35 -31 -17 11 44 61 52 27 8 -4 -13 -33 -53 -58 -37 -1 27 39 38 37 42 34 7 -31 -54 -54 -37 -20 -11 0 25 52 62 49 18 -11 -25 -30 -38 -49 -46 -23 14 44 49 41 31 25 13 -11 -44 -61 -54 -27 -4 11 20 36 52 56 34 -1 -29 -41 -39 -37 -37 -29 -4 35 57 56 38 16 3 -8 -27 -49 -62 -46 -12 19 32 35 38 44 42 17 -20 -51 -55 -40 -25 -18 -9 16 45 62 53 25 -3 -18 -26 -35 -51 -53 -28 10 37 47 40 33 32 22 -4 -39 -61 -56 -33 -8 5 14 32 52 61 38 3 -27 -37 -37 -39 -41 -33 -8 28 56 53 38 22 11 -2 -24 -52 -63 -46 -14 14 25 30 40 49 45 18 -23 -47 -50 -39 -28 -23 -10 19 49 61 49 21 -2 -14 -22 -39 -57 -51 -26 11 37 43 41 34 35 23 -10 -44 -61 -50 -27 -11 -1 12 37 60 59 32 -2 -26 -34 -36 -42 -46 -32 2 37 54 48 31 21 14 -4 -33 -59 -60 -36 -5 14 23 31 46 55 41 6 -30 -48 -45 -37 -32 -25 -3 30 57 58 39 15 -2 -9 -26 -50 -59 -44 -9 22 38 38 36 42 37 11 -27 -54 -55 -38 -21 -11 0 23 49 63 49 14 -14 -26 -30 -40 -49 -45 -17 22 49 49 37 29 21 8 -23 -52 -61 -48 -17 3 14 24 44 56 50 18 -19 -39 -42 -37 -37 -34 -16 18 51 59 43 22 5 -2 -20 -45 -60 -53 -20 12 31 34 37 44 42 22 -18 -48 -55 -41 -27 -19 -8 17 49 62 52 21 -6 -20 -25 -38 -54 -51 -21 16 43 45 38 33 29 16 -16 -48 -62 -48 -22 -3 9 22 43 58 52 22 -15 -35 -36 -37 -41 -41 -18 17 50 57 43 24 12 3 -17 -45 -63 -48 -20 11 24 30 38 48 46 19 -20 -48 -51 -41 -30 -24 -10 20 49 62 48 17 -4 -16 -28 -40 -56 -47 -17 19 41 41 37 37 34 13 -22 -53 -58 -42 -17 -5 5 22 49 62 46 14 -18 -32 -35 -39 -45 -38 -12 27 53 53 37 23 14 2 -26 -56 -62 -43 -10 14 21 27 45 54 42 5 -32 -47 -44 -35 -32 -25 -3 33 58 59 36 9 -3 -13 -31 -50 -60 -38 -1 27 40 37 38 42 33 -2 -38 -56 -51 -30 -17 -7 9 37 59 59 32 -1 -23 -29 -35 -47 -49 -30 9 43 53 42 29 26 16 -11 -46 -62 -52 -24 3 14 23 40 55 50 23 -17 -40 -42 -38 -36 -33 -16 18 53 60 41 21 6 -4 -22 -47 -61 -47 -12 18 34 32 39 45 39 9 -29 -54 -51 -32 -23 -15 1 32 58 62 36 5 -15 -23 -32 -49 -53 -36 4 35 46 43 35 31 19 -7 -42 -61 -52 -25 -4 6 19 40 58 54 26 -12 -35 -38 -35 -38 -38 -19 18 49 57 42 21 12 0 -21 -53 -62 -46 -12 16 26 31 40 50 41 9 -31 -51 -49 -34 -29 -20 2 33 59 59 34 6 -11 -19 -33 -51 -57 -32 8 34 43 38 35 34 24 -11 -46 -60 -48 -22 -8 3 19 46 62 51 19 -16 -31 -35 -38 -43 -40 -14 28 52 52 35 23 15 1 -30 -58 -62 -39 -4 16 24 33 47 55 36 -5 -39 -48 -40 -32 -29 -19 11 45 62 48 23 2 -6 -20 -42 -59 -52 -20 18 37 37 36 40 38 10 -28 -56 -55 -36 -18 -12 4 29 55 61 37 1 -21 -29 -32 -43 -49 -33 8 42 52 42 30 24 13 -14 -45 -63 -50 -20 4 16 26 42 56 47 14 -25 -43 -39 -37 -36 -31 -6 35 57 56 33 12 1 -10 -32 -57 -59 -32 6 29 36 34 42 43 22 -14 -48 -55 -40 -25 -17 -4 22 52 65 45 11 -13 -22 -30 -47 -53 -39 -5 34 47 41 34 32 22 -5 -41 -62 -51 -24 -4 8 19 42 60 51 20 -19 -37 -38 -36 -40 -37 -13 29 57 52 34 17 9 -6 -31 -59 -61 -35 0 22 29 34 47 49 27 -12 -45 -52 -38 -28 -23 -9 21 54 62 44 13 -6 -16 -27 -47 -56 -40 0 32 42 38 34 37 26 -9 -45 -61 -48 -24 -8 3 19 44 62 49 14 -18 -32 -31 -40 -47 -37 -6 34 56 49 30 22 13 -7 -39 -62 -57 -27 3 20 25 38 51 48 18 -22 -46 -45 -36 -31 -27 -5 31 58 58 34 10 -4 -14 -32 -55 -57 -31 10 36 39 37 42 40 16 -21 -53 -57 -37 -20 -9 3 27 55 64 37 2 -21 -29 -34 -46 -51 -30 10 45 52 38 28 24 10 -22 -52 -63 -43 -12 8 16 29 50 59 40 -2 -34 -45 -39 -37 -36 -23 11 48 61 44 20 6 -4 -22 -50 -62 -44 -8 22 33 35 41 47 32 -6 -43 -56 -44 -29 -19 -9 16 47 64 48 15 -11 -21 -28 -43 -55 -37 -2 33 49 41 32 32 18 -10 -45 -64 -48 -21 -1 10 22 46 62 46 9 -24 -38 -35 -35 -42 -31 3 40 58 46 26 13 6 -13 -46 -64 -49 -14 16 28 32 41 48 39 4 -35 -53 -44 -31 -26 -17 10 48 65 50 19 -5 -15 -24 -44 -59 -43 -8 30 45 40 38 36 26 -6 -45 -62 -48 -23 -6 2 20 47 62 48 9 -22 -32 -34 -39 -47 -33 2 43 57 44 25 18 8 -16 -52 -64 -46 -14 13 20 30 46 54 37 -3 -38 -48 -39 -33 -29 -18 15 49 64 43 15 0 -9 -28 -50 -57 -39 0 31 40 35 38 43 22 -16 -52 -59 -41 -20 -12 2 26 57 62 38 -1 -24 -28 -32 -48 -50 -26 16 48 51 38 25 21 8 -27 -60 -61 -34 -5 11 17 33 56 55 25 -16 -42 -41 -36 -35 -34 -9 32 59 55 30 11 1 -13 -39 -60 -55 -22 15 32 33 38 45 39 8 -31 -56 -49 -30 -20 -12 10 42 64 53 18 -7 -22 -27 -42 -54 -43 -6 34 46 42 33 31 21 -11 -48 -63 -47 -17 1 9 25 48 61 40 -2 -31 -39 -36 -37 -42 -23 15 51 58 40 19 11 -1 -26 -59 -63 -35 2 24 28 34 47 47 21 -22 -50 -51 -35 -28 -21 0 34 63 56 29 -1 -13 -21 -39 -58 -51 -15 26 43 39 35 35 28 -3 -43 -62 -47 -25 -6 4 20 47 63 45 5 -24 -33 -32 -40 -47 -28 11 47 54 40 24 16 4 -25 -56 -61 -35 -2 18 22 34 51 51 22 -20 -44 -45 -36 -30 -27 -3 36 62 54 27 3 -6 -20 -41 -58 -51 -13 24 37 37 37 43 32 -4 -44 -58 -44 -23 -11 -2 21 53 64 42 3 -21 -26 -33 -45 -51 -26 17 47 50 36 27 22 2 -31 -58 -60 -31 -1 12 20 39 59 51 15 -25 -42 -39 -35 -37 -29 6 45 62 48 21 5 -3 -23 -51 -62 -42 -4 25 34 34 43 47 24 -17 -51 -55 -36 -21 -17 -1 34 62 60 29 -5 -20 -26 -37 -53 -49 -14 30 47 43 32 30 21 -8 -46 -64 -48 -18 1 10 26 50 60 38 -3 -33 -39 -35 -38 -40 -20 25 55 56 34 18 7 -7 -37 -61 -56 -21 12 27 30 40 51 40 6 -37 -55 -42 -29 -25 -14 16 51 64 41 11 -11 -19 -31 -54 -56 -28 14 39 42 34 37 34 6 -34 -62 -52 -27 -10 0 13 44 63 48 11 -23 -34 -33 -40 -45 -30 10 48 56 39 24 17 3 -27 -59 -62 -33 1 21 22 37 53 48 13 -27 -49 -42 -33 -31 -22 8 47 65 46 17 -3 -10 -27 -51 -61 -35 5 36 36 35 40 41 14 -29 -58 -55 -33 -12 -8 10 43 64 52 15 -15 -25 -30 -43 -53 -35 8 44 52 39 27 23 8 -26 -59 -62 -32 -3 13 20 36 59 50 16 -27 -44 -38 -36 -36 -25 7 48 62 43 17 4 -5 -28 -55 -61 -33 8 30 33 34 44 40 11 -32 -56 -48 -29 -21 -11 13 46 65 46 10 -14 -21 -29 -47 -55 -30 14 44 46 36 32 26 5 -35 -62 -54 -26 -2 7 20 45 61 46 6 -33 -41 -36 -39 -41 -22 18 53 56 35 17 9 -6 -36 -62 -56 -23 12 26 30 40 51 39 -2 -42 -52 -40 -28 -25 -10 25 56 62 34 3 -11 -20 -37 -56 -50 -15 27 44 38 33 37 24 -9 -51 -62 -42 -16 -2 6 30 57 58 29 -12 -30 -32 -37 -47 -40 -4 38 58 45 26 18 8 -18 -54 -65 -39 -3 18 23 36 50 50 18 -24 -50 -44 -34 -30 -23 5 48 64 45 16 -2 -10 -27 -54 -58 -30 11 34 38 34 42 37 5 -38 -62 -49 -24 -10 -3 18 52 65 41 -1 -23 -28 -33 -49 -48 -19 29 53 46 30 25 18 -8 -48 -65 -47 -13 9 14 29 51 57 30 -17 -43 -43 -33 -34 -31 -3 41 61 48 23 5 -4 -22 -50 -62 -38 1 30 34 35 43 43 14 -32 -58 -49 -27 -16 -11 15 49 65 43 6 -16 -21 -32 -50 -53 -23 24 49 45 32 31 22 -5 -45 -64 -47 -16 2 12 28 53 61 29 -15 -37 -37 -35 -39 -36 -3 41 60 45 24 12 0 -23 -56 -64 -37 6 25 28 37 49 45 12 -35 -54 -43 -30 -24 -15 15 56 65 39 5 -12 -17 -36 -56 -53 -16 26 43 39 33 36 25 -12 -53 -62 -39 -13 -4 9 35 60 57 20 -16 -34 -31 -38 -46 -33 7 48 55 39 22 16 2 -32 -62 -59 -23 8 19 26 43 56 39 -4 -42 -46 -38 -30 -27 -9 31 61 57 26 1 -6 -19 -44 -61 -44 1 32 38 35 40 42 16 -30 -58 -52 -29 -12 -4 14 49 67 47 3 -24 -28 -32 -47 -48 -19 27 53 46 29 25 18 -10 -50 -65 -41 -9 9 19 32 54 57 19 -22 -45 -39 -33 -35 -27 10 51 63 39 14 3 -10 -35 -60 -56 -19 18 34 33 40 47 30 -10 -50 -55 -38 -20 -14 1 36 64 54 20 -13 -23 -27 -45 -55 -34 11 44 45 34 30 28 2 -41 -64 -50 -18 2 10 24 54 61 32 -12 -38 -38 -35 -41 -36 -2 43 59 45 23 11 1 -28 -59 -62 -29 10 25 28 36 53 38 0 -43 -52 -39 -26 -23 -7 29 60 59 26 -4 -14 -23 -47 -59 -42 6 37 42 35 36 34 10 -37 -61 -51 -22 -6 3 22 53 63 35 -7 -33 -33 -37 -46 -40 -4 40 59 43 24 16 8 -26 -59 -62 -28 6 18 26 39 55 42 0 -40 -49 -35 -30 -29 -9 33 64 57 24 2 -9 -22 -48 -62 -37 7 35 37 34 40 37 7 -41 -61 -47 -19 -9 -1 25 58 61 30 -11 -27 -27 -39 -51 -41 3 45 52 38 28 23 7 -34 -64 -56 -23 6 13 24 48 59 36 -12 -43 -41 -35 -35 -31 0 44 64 44 18 5 -6 -28 -59 -60 -25 16 34 30 36 48 34 -11 -49 -55 -37 -18 -15 3 39 65 54 15 -15 -22 -28 -46 -56 -26 20 48 45 31 30 23 -8 -48 -65 -44 -12 6 12 33 59 55 15 -26 -40 -35 -37 -41 -24 19 58 57 31 14 7 -12 -45 -66 -46 -5 23 28 33 48 51 15 -32 -54 -43 -28 -25 -12 20 59 61 32 -1 -12 -21 -42 -59 -45 0 37 45 36 36 33 8 -36 -64 -53 -23 -6 0 24 53 63 33 -10 -34 -31 -34 -45 -37 3 48 58 39 22 15 1 -36 -64 -55 -18 12 22 28 45 56 28 -18 -48 -43 -31 -30 -23 8 48 65 40 8 -3 -11 -36 -58 -52 -13 28 39 34 37 41 20 -24 -57 -53 -28 -12 -5 17 51 66 40 -3 -24 -29 -36 -51 -45 -5 40 55 40 25 23 8 -32 -64 -57 -21 5 14 23 47 59 31 -15 -43 -41 -34 -34 -30 5 49 64 41 11 1 -9 -35 -61 -56 -14 24 33 33 40 47 23 -26 -58 -50 -30 -18 -12 16 53 65 37 -1 -19 -22 -38 -56 -46 -3 38 48 35 30 30 8 -35 -64 -55 -19 2 7 25 55 61 28 -18 -40 -35 -34 -42 -31 11 53 59 34 14 9 -6 -41 -66 -50 -5 23 27 33 48 48 15 -32 -54 -43 -25 -25 -13 22 60 60 27 -3 -15 -22 -46 -60 -39 9 43 43 31 37 32 -1 -47 -62 -43 -14 -4 6 32 61 55 15 -22 -32 -31 -41 -45 -22 25 58 49 29 20 10 -16 -54 -64 -33 4 19 24 39 54 42 -4 -41 -51 -33 -30 -27 -2 40 67 47 16 -4 -13 -30 -59 -57 -18 23 41 34 35 43 24 -23 -60 -53 -27 -13 -6 16 53 64 38 -3 -24 -28 -35 -52 -41 3 46 54 37 26 22 0 -40 -65 -50 -13 9 15 30 53 56 18 -26 -45 -38 -32 -36 -20 24 60 59 27 7 -2 -18 -49 -65 -37 8 32 32 35 46 39 -5 -49 -56 -36 -19 -15 1 43 66 48 9 -16 -22 -32 -53 -53 -12 34 51 38 30 32 12 -30 -63 -54 -20 1 9 23 52 61 30 -19 -39 -35 -36 -42 -31 13 53 58 31 13 8 -10 -47 -67 -43 2 24 28 35 49 46 4 -42 -55 -36 -25 -21 -6 37 65 52 14 -10 -15 -30 -55 -56 -18 26 46 36 33 37 20 -24 -61 -56 -24 -6 1 19 55 62 32 -14 -31 -31 -37 -46 -34 11 53 54 32 18 13 -7 -49 -67 -41 -1 21 22 36 56 47 0 -43 -49 -35 -29 -29 -5 40 64 48 12 -4 -8 -33 -57 -57 -13 27 41 33 36 43 18 -30 -62 -50 -23 -10 -3 24 59 61 26 -15 -27 -29 -42 -52 -29 20 54 49 29 26 18 -14 -55 -65 -31 2 13 20 42 60 40 -8 -43 -41 -31 -35 -30 4 50 64 37 10 2 -10 -41 -66 -48 -2 29 33 34 45 43 5 -41 -59 -38 -21 -16 -1 37 64 54 12 -18 -21 -30 -50 -51 -15 33 50 38 29 28 12 -33 -65 -53 -20 2 7 26 54 60 20 -25 -40 -35 -34 -42 -22 26 59 53 26 10 3 -22 -59 -63 -27 15 26 27 39 51 33 -19 -53 -49 -29 -25 -17 17 57 63 31 -2 -14 -20 -43 -60 -38 11 43 41 33 36 28 -8 -55 -60 -34 -9 -1 13 47 65 41 -7 -32 -31 -34 -47 -40 6 50 57 33 18 14 -6 -48 -66 -43 -2 19 21 36 55 45 -1 -42 -50 -33 -28 -28 0 47 68 43 8 -6 -12 -36 -62 -48 -2 34 38 32 40 38 4 -45 -62 -41 -17 -10 2 38 65 52 8 -23 -25 -31 -49 -49 -8 41 55 36 23 23 3 -41 -67 -50 -9 12 15 33 58 52 9 -36 -44 -33 -31 -34 -9 40 64 45 16 1 -8 -34 -64 -55 -11 27 33 29 42 44 9 -41 -61 -41 -22 -15 -1 38 66 52 10 -17 -22 -31 -52 -53 -8 38 51 36 30 29 6 -41 -67 -49 -14 4 10 32 60 54 11 -32 -38 -32 -38 -39 -9 41 63 43 16 8 -2 -37 -67 -51 -6 23 28 32 49 48 8 -43 -55 -36 -24 -23 -2 41 68 47 7 -11 -16 -33 -58 -52 -2 39 42 33 33 34 2 -47 -63 -39 -8 0 9 39 64 47 0 -32 -32 -32 -44 -42 1 48 56 32 19 15 -6 -49 -67 -43 1 20 21 38 55 43 -5 -47 -48 -32 -27 -25 9 55 65 33 4 -5 -15 -44 -63 -40 12 39 36 32 42 29 -16 -56 -56 -29 -11 -8 18 55 67 30 -13 -27 -28 -40 -55 -30 21 55 48 27 24 15 -22 -63 -61 -23 7 15 24 52 60 22 -27 -46 -35 -31 -35 -17 33 65 53 19 2 -3 -31 -61 -60 -14 27 34 31 41 45 13 -39 -60 -42 -20 -17 -2 36 68 51 8 -20 -23 -33 -53 -49 -3 44 49 34 28 28 0 -48 -66 -38 -5 8 17 43 63 44 -7 -41 -38 -32 -41 -33 9 56 57 30 10 7 -14 -53 -67 -31 12 27 29 42 52 31 -21 -55 -45 -27 -23 -15 25 64 59 19 -9 -14 -26 -53 -58 -19 29 47 36 32 37 11 -39 -67 -46 -12 -1 7 37 64 53 4 -31 -33 -33 -44 -41 1 47 58 32 17 17 -7 -49 -69 -39 4 20 22 39 58 38 -14 -50 -42 -29 -29 -21 18 62 60 24 -3 -6 -23 -53 -61 -24 26 38 32 35 42 17 -34 -63 -46 -18 -10 0 34 64 55 8 -23 -28 -32 -51 -49 -3 46 54 33 24 21 -5 -50 -67 -38 -1 15 19 43 60 37 -14 -46 -38 -31 -36 -25 20 62 57 23 5 -1 -23 -58 -64 -22 22 32 30 42 46 15 -39 -61 -40 -18 -16 -2 41 69 49 3 -18 -21 -34 -57 -47 3 48 47 31 30 26 -9 -57 -65 -32 -1 7 18 50 63 31 -22 -40 -32 -35 -42 -23 31 63 48 21 9 0 -32 -64 -56 -9 22 26 33 47 45 1 -47 -55 -33 -22 -23 4 51 67 36 -3 -13 -18 -42 -61 -35 18 45 37 30 37 22 -24 -66 -54 -20 -2 3 28 60 59 11 -29 -31 -32 -44 -43 -4 45 60 35 17 15 -7 -48 -69 -39 2 22 21 40 58 34 -20 -51 -42 -27 -28 -18 26 65 57 20 -5 -9 -28 -59 -57 -12 34 38 31 39 40 3 -49 -61 -36 -14 -8 10 49 68 37 -9 -28 -27 -37 -53 -32 23 54 46 26 24 11 -29 -66 -57 -13 12 14 31 58 55 4 -40 -43 -31 -33 -33 5 53 64 33 5 -1 -16 -54 -64 -32 17 34 29 37 49 23 -32 -61 -44 -20 -17 -6 36 67 52 5 -20 -19 -34 -55 -45 4 47 46 30 29 25 -15 -59 -63 -26 1 8 22 56 61 21 -27 -40 -31 -37 -42 -11 44 63 39 13 9 -6 -45 -69 -42 6 27 26 37 55 33 -21 -53 -46 -24 -23 -14 27 66 56 14 -12 -17 -32 -59 -52 -4 41 43 32 34 32 -8 -55 -62 -28 -5 -1 19 53 66 27 -24 -34 -28 -39 -46 -16 39 62 39 17 15 0 -41 -71 -45 4 22 21 38 58 37 -18 -53 -43 -28 -31 -18 27 68 55 15 -5 -10 -31 -61 -53 -5 37 36 29 42 37 -7 -57 -60 -27 -10 -6 16 56 65 24 -19 -27 -27 -45 -52 -15 41 57 36 23 23 0 -49 -69 -37 3 17 19 43 62 32 -22 -48 -36 -31 -39 -19 34 67 46 12 3 -6 -35 -67 -47 3 34 31 33 48 35 -16 -59 -52 -23 -17 -14 27 64 60 13 -19 -20 -29 -55 -52 0 46 48 29 27 26 -13 -58 -64 -25 4 8 22 55 60 18 -33 -41 -30 -37 -41 -5 49 63 37 13 9 -7 -50 -69 -33 14 27 26 41 55 21 -34 -57 -36 -23 -23 -3 43 69 42 -1 -13 -16 -41 -63 -36 21 46 35 29 37 19 -31 -65 -49 -13 -2 5 36 68 47 -5 -34 -31 -32 -49 -36 18 61 50 22 16 9 -29 -66 -55 -8 21 22 31 55 47 -7 -49 -47 -28 -29 -24 19 64 59 19 -5 -5 -26 -60 -55 -6 38 38 31 40 36 -7 -58 -60 -27 -8 -7 21 61 64 18 -22 -28 -30 -46 -50 -5 49 54 32 21 22 -10 -58 -66 -26 9 14 22 53 58 15 -36 -46 -31 -33 -35 0 53 66 31 3 0 -15 -54 -69 -25 24 34 27 42 48 13 -47 -60 -34 -16 -14 8 52 68 33 -13 -23 -22 -47 -58 -19 37 52 34 26 30 5 -51 -68 -36 -1 7 17 48 64 29 -26 -41 -30 -35 -43 -12 44 66 39 13 9 -6 -51 -68 -34 17 27 26 41 54 19 -38 -58 -36 -21 -23 -1 49 71 38 -5 -14 -19 -48 -63 -26 30 47 32 30 38 7 -48 -67 -36 -5 0 11 49 68 29 -20 -37 -29 -39 -49 -15 41 63 38 17 18 -5 -50 -70 -33 10 21 20 46 60 20 -35 -52 -32 -25 -31 -1 52 69 34 0 -7 -17 -51 -64 -22 30 40 29 35 41 5 -52 -64 -34 -10 -8 11 55 66 26 -20 -27 -26 -47 -52 -10 44 57 32 20 24 -10 -58 -69 -27 11 14 24 53 58 11 -38 -46 -29 -33 -35 5 59 64 24 3 -1 -21 -61 -61 -11 31 32 31 46 43 -6 -57 -55 -24 -15 -13 23 63 61 12 -19 -18 -31 -55 -45 8 51 45 26 29 22 -23 -67 -57 -13 6 5 35 66 50 -6 -41 -35 -31 -41 -30 26 64 48 16 7 1 -37 -70 -48 5 29 26 36 55 34 -26 -59 -41 -25 -25 -10 40 73 40 -2 -14 -16 -44 -62 -31 26 48 34 29 39 10 -45 -68 -36 -5 0 12 53 67 24 -24 -35 -26 -42 -49 -7 48 58 30 14 15 -12 -60 -66 -19 17 21 26 53 54 1 -46 -48 -26 -27 -26 16 64 60 17 -5 -8 -31 -64 -53 2 38 36 29 43 30 -22 -65 -51 -16 -7 -1 34 70 48 -6 -29 -24 -37 -54 -31 29 59 41 21 24 7 -45 -70 -40 4 15 15 45 63 25 -30 -48 -31 -31 -39 -4 52 66 31 3 2 -17 -58 -66 -17 31 31 28 43 46 -3 -58 -55 -23 -13 -13 23 65 60 7 -22 -19 -31 -59 -45 14 52 42 25 31 16 -33 -72 -48 -4 6 11 41 65 37 -20 -43 -30 -34 -43 -15 44 65 36 9 10 -8 -54 -69 -27 20 28 24 46 52 5 -50 -55 -27 -21 -21 16 65 63 16 -12 -14 -28 -61 -53 7 46 38 27 36 26 -28 -68 -47 -10 1 5 40 69 40 -16 -36 -28 -35 -50 -20 41 63 34 15 15 -5 -54 -71 -25 17 20 23 50 57 6 -49 -50 -27 -27 -26 16 63 60 15 -6 -8 -30 -63 -52 8 43 33 29 44 28 -32 -68 -44 -11 -8 2 46 72 36 -16 -31 -24 -42 -55 -15 44 56 31 20 24 -8 -59 -67 -19 14 13 25 59 54 -1 -46 -41 -27 -37 -29 25 69 51 10 0 -3 -40 -69 -42 16 38 27 35 49 18 -42 -62 -33 -16 -18 8 56 69 24 -18 -20 -24 -52 -54 -1 48 47 27 28 24 -23 -69 -55 -11 7 7 33 68 43 -15 -43 -31 -32 -44 -18 43 67 37 8 8 -9 -54 -72 -24 24 27 24 48 54 -2 -54 -51 -24 -21 -18 27 69 56 6 -15 -13 -36 -63 -42 22 50 35 28 40 13 -44 -69 -35 -2 -1 12 54 67 19 -28 -35 -27 -45 -45 7 60 52 21 15 11 -30 -71 -54 0 23 19 37 60 31 -31 -56 -33 -25 -33 -5 52 70 29 -4 -6 -18 -56 -62 -11 39 36 27 41 38 -17 -64 -52 -15 -9 -3 36 72 48 -10 -30 -22 -39 -56 -22 41 59 32 19 25 -6 -58 -68 -19 12 12 24 59 52 -4 -48 -41 -25 -36 -26 31 71 45 6 1 -6 -47 -70 -34 24 36 24 38 48 7 -54 -58 -24 -14 -16 20 67 60 6 -25 -18 -30 -60 -40 22 54 38 23 31 11 -47 -71 -35 5 6 17 54 64 12 -37 -38 -24 -43 -39 17 66 53 14 8 6 -36 -73 -46 13 29 22 39 57 20 -43 -59 -29 -17 -24 10 65 64 17 -15 -14 -27 -61 -49 10 51 36 27 39 21 -39 -70 -41 -2 -1 9 53 70 21 -31 -35 -27 -44 -44 8 60 54 20 13 11 -32 -73 -49 5 24 18 41 61 26 -39 -55 -30 -24 -29 5 62 65 17 -8 -5 -27 -66 -53 8 43 30 29 44 24 -37 -68 -38 -7 -9 6 56 71 20 -25 -27 -25 -50 -48 8 57 49 18 21 15 -36 -75 -45 4 12 16 46 65 23 -38 -48 -28 -31 -34 9 65 59 15 0 -1 -31 -70 -49 14 37 26 34 52 18 -45 -63 -33 -13 -18 10 64 67 13 -23 -17 -28 -58 -46 17 58 39 23 31 11 -48 -73 -34 6 8 17 57 64 10 -42 -37 -25 -41 -35 21 67 49 12 7 2 -43 -76 -35 20 29 22 45 54 6 -53 -53 -24 -22 -20 24 73 53 1 -15 -13 -40 -65 -29 34 49 29 29 38 -2 -61 -63 -18 1 0 27 69 52 -10 -41 -26 -34 -51 -22 44 62 33 11 15 -12 -64 -66 -12 23 17 30 60 46 -20 -55 -36 -22 -31 -10 50 72 32 -7 -6 -18 -60 -61 -2 43 37 27 43 30 -31 -69 -41 -8 -8 6 52 74 26 -26 -25 -23 -50 -51 9 58 49 19 24 16 -37 -74 -41 8 15 16 50 66 15 -43 -44 -24 -33 -34 21 70 52 7 -1 -4 -43 -73 -32 25 35 25 41 48 -1 -58 -55 -19 -14 -13 30 74 48 -6 -25 -16 -40 -60 -21 42 53 26 25 32 -15 -68 -59 -8 11 7 37 69 38 -26 -43 -27 -33 -45 -3 58 63 22 6 6 -26 -70 -52 6 32 21 34 57 22 -45 -59 -27 -19 -25 13 69 63 9 -17 -9 -33 -65 -40 27 51 30 27 41 4 -58 -66 -21 3 -3 24 69 54 -11 -38 -26 -32 -52 -21 46 65 28 11 17 -15 -70 -63 -3 24 16 33 61 36 -34 -58 -33 -22 -33 3 61 67 19 -11 -6 -27 -68 -50 18 45 29 28 46 14 -53 -67 -27 -5 -9 19 69 60 -3 -32 -22 -33 -58 -29 38 62 29 17 26 -9 -66 -66 -11 19 10 32 65 41 -28 -52 -30 -27 -40 -3 59 65 19 -2 3 -26 -70 -52 12 38 26 33 52 15 -52 -63 -24 -11 -17 20 72 60 0 -25 -17 -36 -64 -29 40 58 26 24 31 -10 -68 -61 -9 10 4 38 71 38 -27 -44 -25 -33 -45 1 63 60 17 6 7 -32 -75 -47 17 34 19 40 58 11 -55 -55 -21 -19 -22 29 75 48 -4 -15 -12 -47 -67 -17 44 48 21 32 33 -22 -71 -52 -6 1 3 46 74 26 -33 -34 -22 -45 -47 14 66 47 13 16 7 -47 -76 -30 21 19 19 54 59 -9 -57 -42 -19 -30 -18 46 76 34 -8 -6 -16 -62 -62 0 46 33 25 45 27 -42 -72 -33 -3 -9 11 65 68 5 -33 -22 -30 -58 -34 36 63 32 15 24 -7 -66 -65 -10 18 11 31 66 41 -29 -55 -27 -26 -40 4 67 62 14 -3 1 -33 -74 -41 23 39 24 37 52 3 -61 -55 -15 -14 -13 35 77 41 -15 -22 -19 -48 -62 -5 55 48 21 29 25 -35 -75 -40 6 7 13 55 67 8 -45 -34 -24 -44 -30 37 74 35 5 10 -10 -64 -67 -7 31 24 27 58 36 -35 -63 -31 -14 -26 7 66 67 7 -20 -10 -33 -68 -37 34 53 28 29 40 -6 -68 -60 -9 3 0 39 75 36 -28 -38 -21 -40 -48 8 65 53 12 16 11 -44 -78 -32 20 20 20 53 57 -9 -60 -37 -17 -32 -14 52 73 25 -9 -5 -19 -65 -55 12 48 29 29 46 16 -54 -67 -22 -3 -10 25 74 55 -12 -33 -19 -38 -59 -14 53 56 20 20 22 -29 -77 -45 9 16 14 51 64 8 -52 -42 -21 -37 -29 39 76 37 -4 2 -12 -61 -66 -2 42 27 28 54 30 -43 -68 -28 -10 -20 12 72 63 -3 -25 -14 -36 -66 -25 46 55 23 24 33 -21 -76 -51 2 8 6 48 72 18 -43 -38 -22 -42 -38 29 72 39 3 11 -5 -61 -69 -8 34 19 26 56 38 -38 -65 -31 -14 -26 10 71 63 3 -19 -10 -38 -69 -29 42 50 20 32 37 -18 -75 -50 -3 -1 2 50 75 18 -38 -30 -21 -49 -41 31 70 36 7 19 -5 -65 -69 -7 28 14 29 66 34 -41 -56 -24 -23 -33 14 75 57 1 -10 -3 -45 -74 -22 42 41 22 42 41 -28 -75 -42 -3 -10 3 60 72 8 -35 -22 -29 -60 -34 41 65 27 14 27 -12 -72 -62 2 19 9 38 68 24 -47 -47 -20 -36 -33 27 76 43 -2 0 -6 -57 -70 -7 43 29 25 54 33 -43 -70 -28 -10 -19 14 75 59 -6 -27 -13 -41 -67 -19 53 53 19 28 29 -31 -76 -44 10 9 10 58 69 0 -49 -32 -23 -46 -25 49 71 25 1 12 -19 -75 -55 12 35 17 38 62 10 -60 -54 -14 -21 -20 37 79 36 -16 -13 -16 -60 -60 10 57 33 22 42 15 -58 -72 -18 7 -6 28 74 47 -24 -41 -21 -37 -53 3 66 53 10 15 10 -47 -79 -25 28 19 19 58 51 -27 -60 -31 -18 -33 -1 69 66 7 -11 -2 -34 -75 -32 39 44 19 39 42 -22 -75 -48 -2 -9 0 60 74 10 -37 -21 -27 -58 -35 43 64 24 15 28 -17 -76 -54 8 17 7 46 69 10 -53 -43 -19 -38 -30 44 77 32 -6 4 -16 -70 -60 14 45 20 30 56 10 -62 -61 -16 -11 -17 38 81 36 -24 -21 -15 -56 -57 17 63 35 16 34 7 -64 -72 -11 14 3 32 75 36 -37 -47 -21 -35 -46 18 74 48 4 10 1 -59 -75 -9 39 23 23 61 34 -45 -65 -23 -14 -27 19 78 54 -12 -17 -7 -48 -70 -6 57 38 15 39 25 -50 -77 -24 8 -5 20 75 54 -20 -42 -19 -36 -57 0 68 53 7 14 12 -48 -79 -24 29 20 19 61 47 -30 -64 -26 -20 -35 6 74 63 -3 -11 -3 -46 -73 -18 47 38 19 43 37 -41 -78 -31 1 -13 13 73 61 -12 -37 -16 -37 -61 -11 63 54 13 21 20 -46 -81 -29 21 11 18 66 53 -24 -58 -24 -23 -42 3 72 61 3 -2 1 -45 -80 -21 41 31 21 51 41 -38 -72 -27 -5 -22 15 75 59 -11 -28 -13 -40 -67 -9 61 44 16 31 23 -47 -79 -25 15 1 19 70 50 -26 -51 -22 -29 -50 7 75 52 4 8 6 -53 -79 -15 37 20 21 60 36 -44 -66 -23 -15 -28 20 79 53 -15 -18 -7 -52 -67 2 57 36 17 40 19 -58 -75 -16 6 -6 30 79 41 -35 -37 -18 -43 -52 19 73 40 3 20 0 -68 -71 -1 31 13 34 69 23 -55 -55 -17 -26 -30 38 82 33 -14 -3 -16 -68 -61 21 52 22 26 51 4 -73 -58 -4 -5 -9 48 80 20 -39 -23 -21 -59 -40 41 68 22 12 30 -18 -81 -50 15 17 8 52 70 -4 -60 -34 -15 -44 -18 62 73 13 -7 9 -34 -82 -35 40 37 15 47 51 -30 -75 -33 -4 -20 6 75 66 -9 -29 -11 -39 -67 -10 62 47 15 31 23 -49 -81 -21 17 0 20 75 46 -35 -48 -18 -34 -48 16 78 45 -1 11 1 -66 -73 1 39 15 30 64 21 -59 -56 -13 -19 -24 41 84 29 -24 -10 -17 -68 -53 30 57 22 21 45 -9 -80 -55 4 0 -4 57 75 3 -49 -23 -24 -56 -24 60 67 13 10 19 -37 -86 -33 29 17 14 60 54 -29 -68 -24 -17 -38 7 79 58 -10 -11 -2 -51 -75 -2 55 32 18 50 23 -59 -72 -13 0 -15 34 84 34 -35 -26 -14 -54 -51 34 73 27 9 31 -10 -79 -60 13 19 5 49 74 1 -61 -34 -15 -43 -20 62 74 9 -9 8 -37 -82 -31 43 35 14 48 45 -38 -76 -26 -3 -22 14 80 57 -20 -27 -9 -48 -65 12 68 36 11 38 9 -69 -71 -1 15 -2 40 80 24 -52 -40 -14 -46 -36 49 78 19 -2 16 -22 -83 -46 32 31 11 49 56 -23 -73 -33 -7 -32 2 76 68 -9 -22 -4 -45 -75 -4 60 38 12 41 25 -59 -75 -10 8 -9 34 82 31 -44 -37 -13 -49 -46 39 77 24 1 23 -15 -82 -53 23 26 8 51 67 -14 -71 -31 -10 -38 -5 74 69 -5 -16 2 -45 -78 -12 56 33 13 49 28 -59 -74 -12 2 -15 34 89 33 -38 -27 -13 -58 -49 39 70 21 10 31 -16 -83 -51 21 15 6 58 66 -16 -63 -25 -18 -47 -4 77 61 -4 -5 5 -52 -79 -5 52 23 20 59 23 -63 -68 -8 -10 -20 43 86 25 -34 -17 -16 -66 -45 44 63 18 20 38 -27 -88 -41 18 5 8 66 63 -26 -56 -17 -27 -54 9 80 49 -6 10 4 -67 -74 8 41 10 30 67 12 -69 -51 -6 -23 -19 58 83 10 -27 -2 -28 -77 -30 55 49 10 35 35 -46 -83 -22 14 -10 20 82 46 -40 -40 -11 -46 -53 31 80 29 -1 26 -10 -83 -58 23 29 5 51 68 -17 -71 -30 -10 -40 -3 80 66 -10 -15 3 -52 -80 0 60 27 17 54 17 -73 -68 -3 -1 -15 46 85 15 -47 -19 -18 -66 -32 57 64 7 16 29 -42 -91 -25 31 7 17 73 46 -45 -57 -12 -30 -43 30 88 31 -15 9 -10 -79 -55 33 46 13 38 59 -20 -81 -35 3 -24 3 80 64 -19 -32 -6 -45 -71 10 74 31 7 39 6 -78 -68 9 15 -2 50 82 3 -62 -27 -16 -53 -18 73 65 0 2 14 -51 -86 -9 47 15 19 68 28 -65 -63 -6 -18 -28 49 88 15 -32 -3 -22 -79 -36 56 53 8 32 38 -44 -85 -21 16 -12 21 83 44 -43 -37 -9 -48 -51 39 80 21 -1 27 -19 -87 -49 33 24 6 57 62 -34 -70 -19 -12 -43 13 88 49 -22 -7 -2 -67 -69 28 60 14 24 56 -9 -86 -46 10 -12 -2 75 72 -19 -43 -6 -38 -67 7 78 39 1 30 9 -78 -73 15 25 -1 49 78 -3 -70 -31 -10 -47 -13 79 69 -6 -7 11 -54 -82 2 57 17 22 64 16 -78 -59 3 -12 -18 61 85 1 -43 -5 -28 -77 -18 69 47 3 33 25 -64 -81 -2 22 -7 37 86 18 -61 -32 -8 -49 -30 67 76 3 -4 17 -46 -91 -16 48 19 15 69 31 -67 -63 -2 -17 -29 49 90 14 -32 -2 -20 -79 -32 61 48 4 38 36 -57 -86 -8 16 -14 32 88 28 -54 -32 -10 -55 -40 58 76 7 4 29 -40 -95 -23 43 12 16 75 40 -60 -62 -5 -24 -35 48 92 17 -27 5 -23 -87 -36 57 41 6 46 41 -56 -81 -10 8 -22 33 93 27 -49 -22 -12 -66 -42 60 70 5 15 33 -44 -93 -19 36 5 18 79 36 -59 -50 -6 -38 -37 54 88 11 -17 15 -30 -90 -28 55 30 9 56 40 -64 -74 -2 -4 -27 44 95 18 -44 -10 -17 -76 -34 65 57 0 30 34 -57 -90 -6 26 -8 31 88 23 -63 -36 -4 -52 -32 69 76 -3 -5 22 -47 -92 -7 54 13 18 71 26 -73 -58 3 -22 -27 63 86 0 -33 5 -34 -83 -11 72 36 7 48 21 -78 -72 8 10 -15 52 90 -3 -60 -16 -16 -66 -11 84 55 -10 16 16 -72 -81 16 40 -2 38 79 -5 -80 -32 -1 -44 -7 86 65 -22 -12 9 -59 -80 22 65 13 20 61 -7 -93 -43 17 -15 -4 81 69 -34 -42 0 -44 -67 26 84 24 0 40 -12 -96 -48 34 13 2 72 63 -45 -67 -7 -24 -52 30 95 27 -24 12 -12 -89 -48 51 39 3 52 54 -53 -83 -8 2 -30 33 98 24 -44 -12 -11 -77 -40 68 59 -2 27 35 -58 -91 -2 30 -10 32 90 17 -68 -31 -3 -56 -26 78 71 -11 0 21 -59 -89 7 54 5 24 76 6 -85 -42 7 -32 -13 83 75 -23 -26 6 -51 -82 21 76 16 11 55 -7 -95 -46 25 -5 -1 81 66 -42 -51 -1 -40 -62 37 90 17 -8 31 -19 -98 -41 46 17 6 71 51 -61 -69 0 -21 -43 51 97 8 -31 11 -24 -92 -25 68 35 2 54 34 -75 -77 11 3 -23 57 93 -5 -58 -5 -20 -76 -5 90 44 -10 33 14 -85 -72 27 27 -8 56 79 -26 -77 -12 -14 -57 15 100 39 -28 10 -1 -86 -58 51 47 -1 47 60 -51 -90 -7 6 -34 31 103 25 -52 -9 -11 -80 -37 75 56 -6 28 36 -67 -91 7 28 -14 40 93 0 -75 -21 -7 -63 -12 92 58 -21 8 14 -79 -79 32 48 -4 37 74 -26 -90 -19 6 -41 13 99 44 -42 -8 2 -77 -56 59 62 -3 29 48 -54 -97 -6 23 -22 31 99 18 -67 -24 -6 -66 -28 85 65 -16 13 24 -74 -89 19 46 -7 39 84 -15 -87 -23 3 -51 2 100 51 -38 -4 4 -80 -66 51 60 -3 33 61 -48 -97 -10 20 -28 28 103 24 -62 -18 -4 -76 -34 82 62 -10 22 30 -75 -90 19 37 -13 42 89 -12 -84 -18 -3 -59 2 101 49 -33 7 6 -88 -65 51 50 -5 47 65 -52 -91 -4 9 -37 35 105 16 -55 -6 -12 -84 -29 84 50 -10 36 32 -82 -81 23 24 -17 55 89 -23 -76 -4 -14 -66 14 102 33 -27 22 -3 -96 -54 55 32 -5 64 58 -64 -78 6 -9 -43 52 102 2 -46 9 -26 -92 -10 84 32 -7 55 20 -95 -66 30 2 -15 78 82 -43 -59 5 -35 -70 38 101 10 -15 40 -22 -104 -28 60 9 3 82 37 -82 -57 14 -33 -39 78 89 -18 -28 20 -54 -93 20 79 7 13 72 -11 -105 -35 29 -24 1 99 52 -60 -31 7 -65 -58 70 78 -13 10 42 -58 -103 10 46 -13 30 95 -2 -88 -22 4 -58 -6 104 54 -35 5 10 -89 -71 54 52 -10 47 65 -56 -94 3 7 -41 40 109 7 -59 1 -15 -89 -15 93 39 -15 44 20 -98 -68 38 13 -18 72 80 -49 -68 8 -30 -68 44 105 6 -22 31 -28 -108 -18 70 9 3 79 26 -94 -53 22 -31 -25 93 78 -39 -28 19 -63 -82 47 81 -3 14 63 -42 -110 -8 35 -24 22 106 21 -77 -20 6 -73 -27 98 61 -26 20 24 -89 -82 43 41 -17 53 80 -48 -90 3 -5 -57 37 112 10 -47 18 -18 -103 -21 85 26 -8 64 25 -101 -62 33 -11 -23 89 81 -49 -50 17 -49 -75 53 93 -6 -1 48 -42 -113 -5 55 -13 18 99 14 -93 -28 11 -60 -16 105 59 -42 2 17 -89 -74 60 53 -16 48 68 -64 -94 12 8 -44 50 110 -7 -64 11 -20 -96 2 100 23 -17 57 3 -112 -50 51 -2 -9 91 61 -74 -52 16 -48 -54 80 89 -24 -11 37 -63 -103 25 68 -12 26 87 -22 -106 -13 19 -52 16 117 29 -62 2 1 -97 -38 92 45 -21 50 36 -96 -79 36 10 -27 78 89 -51 -67 15 -36 -76 50 104 -4 -16 46 -35 -117 -4 68 -7 13 97 10 -104 -30 21 -52 -12 111 57 -54 -3 13 -91 -65 74 58 -22 47 56 -79 -95 23 13 -38 63 106 -30 -68 15 -28 -90 29 108 8 -19 54 -20 -121 -23 63 -7 4 101 28 -97 -37 20 -56 -25 106 69 -45 -1 25 -89 -77 64 58 -21 47 70 -71 -98 21 10 -48 58 113 -21 -65 20 -28 -99 18 107 8 -15 62 -14 -121 -26 59 -14 1 107 34 -93 -33 18 -67 -32 107 67 -43 9 27 -94 -83 62 52 -23 57 78 -73 -93 21 -2 -53 63 114 -22 -53 26 -38 -105 25 102 0 -5 73 -19 -123 -19 51 -27 5 116 27 -89 -20 13 -82 -28 113 54 -43 25 27 -107 -72 67 31 -25 75 72 -84 -79 29 -22 -58 76 105 -36 -38 35 -54 -105 41 88 -14 14 81 -41 -120 2 38 -43 27 121 4 -86 4 -2 -96 -7 116 29 -34 49 8 -121 -49 72 6 -16 97 52 -97 -51 31 -51 -43 104 85 -52 -8 33 -88 -90 67 65 -27 43 78 -72 -103 27 13 -54 62 118 -29 -68 26 -32 -104 34 111 -4 -13 69 -29 -129 -8 63 -27 12 117 10 -103 -13 18 -80 -9 123 41 -53 29 12 -116 -52 88 25 -22 83 50 -109 -63 42 -28 -40 106 85 -63 -28 32 -78 -83 80 79 -34 30 65 -82 -107 38 30 -44 66 111 -47 -84 25 -25 -91 51 120 -13 -27 56 -42 -129 12 79 -21 15 108 -14 -118 -8 26 -70 12 132 20 -70 23 -1 -119 -23 107 21 -24 78 21 -125 -49 58 -27 -18 119 58 -88 -27 27 -82 -52 110 68 -45 29 41 -108 -86 69 27 -36 81 83 -87 -78 37 -33 -67 92 106 -46 -27 47 -73 -106 61 82 -32 33 90 -66 -115 27 23 -60 55 126 -30 -76 31 -28 -107 36 117 -11 -17 75 -36 -134 5 69 -35 18 124 -8 -111 2 15 -90 10 137 15 -58 42 -7 -133 -23 99 1 -14 101 16 -129 -31 48 -55 -15 133 45 -86 2 20 -107 -44 114 43 -43 62 37 -125 -64 70 -8 -31 111 69 -100 -44 39 -69 -59 116 78 -56 14 44 -108 -89 81 40 -39 75 80 -98 -84 46 -24 -62 100 104 -63 -33 47 -78 -101 80 82 -39 33 82 -88 -114 46 24 -57 74 115 -57 -79 40 -42 -99 71 118 -35 -10 69 -67 -128 42 66 -41 42 117 -53 -112 27 0 -88 55 134 -25 -53 51 -43 -127 35 102 -26 5 103 -44 -134 16 42 -65 37 138 -20 -91 30 -14 -119 27 127 -9 -28 79 -29 -143 6 78 -39 17 129 -11 -120 10 19 -96 19 144 5 -63 51 -12 -139 -1 108 -13 -10 111 -7 -140 -9 50 -68 7 145 11 -94 23 6 -124 -7 131 8 -36 85 -3 -147 -19 81 -37 -3 134 14 -121 0 27 -102 -6 144 21 -63 53 5 -143 -24 107 -11 -19 117 14 -137 -23 50 -71 -8 147 30 -90 22 12 -132 -23 129 11 -38 88 11 -149 -29 76 -41 -11 141 27 -116 1 26 -107 -15 144 25 -59 62 8 -148 -28 100 -16 -18 125 18 -137 -15 46 -82 -8 150 26 -86 35 12 -138 -21 126 3 -31 102 8 -147 -23 70 -55 -5 149 20 -111 14 20 -121 -9 143 13 -51 76 -2 -152 -17 96 -32 -5 136 7 -135 3 35 -98 6 152 9 -76 54 -6 -147 -4 119 -18 -15 116 -11 -148 1 56 -73 17 151 -2 -100 36 -1 -132 18 138 -14 -33 94 -27 -154 14 81 -55 21 143 -26 -122 27 8 -111 38 149 -24 -52 73 -36 -149 32 102 -44 16 124 -49 -137 33 26 -88 55 149 -43 -75 57 -39 -133 59 118 -42 4 102 -72 -139 49 46 -70 67 134 -70 -92 54 -36 -110 88 123 -58 -10 78 -89 -126 78 61 -60 69 109 -101 -102 61 -24 -84 109 114 -82 -30 63 -99 -102 107 72 -61 59 81 -127 -93 79 -11 -61 123 90 -111 -36 58 -95 -70 137 66 -74 49 51 -143 -70 108 -1 -44 123 53 -139 -34 59 -84 -37 156 43 -94 36 25 -147 -33 132 -2 -39 114 14 -158 -13 73 -70 -1 158 7 -115 34 9 -135 13 148 -13 -39 98 -30 -159 19 86 -60 24 147 -41 -127 42 4 -115 60 150 -44 -49 80 -62 -145 66 95 -58 39 119 -89 -124 61 4 -86 97 127 -84 -50 65 -82 -110 110 89 -69 43 81 -128 -100 91 5 -62 120 89 -121 -45 61 -90 -63 149 62 -85 42 41 -150 -55 123 -1 -40 127 33 -154 -19 65 -84 -11 165 18 -104 45 10 -149 5 143 -21 -30 116 -28 -164 22 70 -77 35 156 -43 -113 52 -18 -129 69 141 -53 -21 93 -79 -140 75 67 -69 67 120 -103 -102 67 -33 -89 121 111 -91 -14 67 -116 -94 125 50 -67 86 66 -149 -63 91 -44 -45 151 53 -127 3 39 -129 -27 159 12 -66 88 2 -168 -3 106 -52 3 153 -21 -141 33 20 -117 47 157 -39 -61 80 -57 -150 68 102 -63 36 119 -98 -125 73 3 -89 107 119 -97 -45 69 -96 -94 132 71 -77 58 65 -151 -71 105 -17 -46 142 49 -141 -13 54 -110 -23 166 16 -83 71 1 -165 6 119 -39 -8 139 -36 -153 36 35 -102 59 156 -59 -75 73 -56 -132 90 108 -68 29 101 -117 -118 90 12 -71 116 99 -121 -46 67 -94 -67 154 58 -87 55 39 -158 -43 124 -21 -31 139 10 -155 7 52 -103 20 168 -20 -90 70 -29 -152 52 124 -55 10 119 -85 -141 69 26 -83 98 126 -101 -61 72 -82 -92 137 81 -83 45 59 -152 -69 116 -9 -45 138 36 -153 -8 58 -104 -1 170 0 -89 68 -14 -161 30 125 -48 6 127 -69 -146 59 28 -91 89 138 -90 -65 71 -78 -107 124 86 -79 47 67 -146 -77 109 -10 -48 142 48 -147 -9 52 -109 -8 169 3 -82 72 -14 -161 29 118 -50 14 131 -67 -141 57 17 -95 92 135 -87 -53 71 -89 -105 126 73 -74 63 65 -152 -67 104 -26 -41 148 35 -141 5 39 -122 6 165 -13 -68 84 -32 -163 43 102 -61 33 131 -85 -128 65 -9 -93 110 119 -93 -27 67 -113 -84 133 47 -67 87 44 -159 -41 94 -51 -16 159 6 -131 32 13 -132 35 154 -38 -38 94 -66 -149 69 74 -67 70 118 -110 -92 73 -45 -75 138 83 -101 12 47 -141 -49 139 6 -47 114 4 -165 1 72 -80 28 159 -38 -106 58 -28 -127 80 123 -64 6 89 -114 -116 96 24 -62 113 80 -138 -43 63 -88 -34 163 28 -90 57 3 -159 10 128 -38 -1 126 -57 -144 49 25 -88 88 132 -86 -56 65 -88 -95 130 68 -72 63 49 -155 -51 103 -32 -22 148 8 -139 19 24 -117 37 155 -35 -51 83 -67 -140 78 77 -65 67 102 -122 -87 77 -42 -56 147 66 -110 14 32 -137 -21 144 -4 -37 107 -28 -160 29 66 -74 55 141 -74 -94 59 -50 -99 118 97 -78 26 56 -140 -71 115 1 -38 127 19 -151 -2 47 -94 27 160 -27 -77 64 -50 -136 78 102 -59 38 93 -118 -99 81 -14 -52 134 64 -122 -6 39 -119 -11 154 0 -54 84 -32 -155 35 83 -60 49 125 -84 -102 59 -36 -78 125 92 -87 9 44 -132 -50 128 7 -36 112 -2 -154 6 57 -79 44 149 -50 -83 58 -53 -110 101 96 -64 38 64 -136 -74 98 -9 -31 134 27 -136 1 31 -105 25 152 -24 -53 72 -61 -135 74 79 -55 63 91 -120 -81 70 -41 -41 144 49 -107 18 16 -132 4 137 -19 -23 97 -55 -142 48 45 -64 81 110 -99 -64 57 -74 -60 140 55 -74 48 15 -149 -13 109 -29 4 126 -43 -130 38 6 -83 89 121 -75 -31 54 -103 -77 120 41 -51 83 21 -150 -19 74 -57 19 143 -32 -101 41 -28 -108 86 110 -59 11 60 -120 -82 97 10 -36 119 28 -136 -9 38 -89 29 148 -23 -61 57 -59 -124 77 83 -49 55 75 -125 -75 73 -34 -28 141 31 -108 16 8 -120 31 133 -26 -17 84 -77 -124 67 40 -48 92 79 -116 -48 49 -78 -23 147 23 -74 49 -20 -140 30 102 -39 30 100 -88 -106 57 -12 -55 119 73 -99 -8 25 -118 -16 133 3 -32 87 -40 -139 36 53 -54 71 108 -89 -69 47 -68 -54 133 55 -70 42 5 -140 -4 102 -28 15 112 -54 -117 40 -1 -68 101 96 -79 -16 37 -109 -44 125 19 -33 86 -18 -141 11 53 -57 55 119 -68 -76 45 -62 -68 118 68 -61 40 18 -137 -23 97 -22 10 118 -41 -119 31 -6 -75 90 107 -68 -17 38 -110 -56 114 23 -30 91 -8 -141 5 47 -59 54 123 -58 -71 42 -65 -77 110 67 -54 46 21 -137 -28 87 -26 14 121 -36 -111 28 -14 -78 93 102 -63 -7 36 -114 -56 109 14 -20 98 -12 -133 7 35 -63 60 122 -58 -56 40 -76 -71 112 56 -47 59 12 -137 -17 74 -35 27 120 -45 -96 31 -31 -74 100 87 -60 13 26 -122 -40 100 -1 -7 105 -27 -124 18 13 -65 80 110 -65 -31 34 -94 -55 114 34 -32 75 -11 -135 3 58 -45 52 113 -62 -75 36 -60 -60 116 63 -55 37 5 -133 -11 89 -22 21 106 -55 -103 32 -17 -56 105 81 -71 -3 17 -113 -21 112 2 -8 86 -45 -121 30 26 -48 85 91 -83 -39 29 -87 -27 125 22 -38 60 -33 -127 25 61 -36 61 88 -89 -68 35 -52 -30 126 37 -65 29 -16 -121 23 94 -24 30 79 -87 -90 46 -16 -27 118 46 -88 1 0 -104 21 117 -15 -2 63 -80 -100 57 21 -28 101 47 -107 -21 19 -80 22 126 -11 -35 46 -69 -101 68 51 -28 75 42 -119 -39 40 -52 20 129 -11 -67 29 -51 -91 78 75 -33 45 31 -119 -44 64 -23 14 118 -18 -94 21 -28 -74 83 90 -45 14 24 -117 -43 87 -2 3 100 -28 -111 17 -3 -56 86 92 -59 -16 20 -103 -33 106 14 -14 77 -35 -119 21 29 -40 81 85 -77 -41 21 -79 -21 120 22 -33 53 -41 -120 30 56 -26 68 71 -92 -58 33 -54 -7 124 17 -55 32 -39 -108 49 77 -23 51 54 -104 -60 47 -30 4 120 7 -80 16 -33 -89 65 91 -31 26 35 -110 -53 67 -8 9 108 -12 -99 9 -16 -66 80 90 -45 -2 18 -107 -40 88 9 4 87 -36 -110 16 5 -45 86 84 -65 -24 12 -95 -17 108 13 -10 65 -52 -110 31 29 -28 84 64 -88 -32 15 -75 9 118 3 -29 42 -62 -99 53 47 -19 76 39 -105 -34 28 -53 28 117 -15 -50 24 -63 -79 78 56 -23 59 12 -119 -24 46 -30 40 103 -41 -66 20 -56 -49 102 55 -37 37 -12 -117 -1 68 -19 45 84 -70 -74 26 -41 -22 112 37 -56 19 -26 -105 27 82 -16 37 54 -92 -71 41 -20 1 115 11 -78 9 -30 -81 60 84 -23 22 25 -108 -48 65 -5 15 102 -23 -92 10 -23 -54 87 76 -46 7 1 -107 -16 85 0 19 79 -57 -93 23 -8 -25 104 52 -69 -5 -11 -94 21 100 -8 11 49 -86 -78 50 6 -3 102 18 -90 -5 -11 -68 57 98 -27 0 20 -97 -50 74 12 6 86 -25 -102 6 -2 -42 85 78 -54 -14 2 -95 -11 96 10 7 61 -65 -95 31 8 -14 96 40 -81 -17 -5 -79 35 104 -12 -6 33 -87 -71 58 18 1 89 0 -100 -6 -3 -50 70 90 -39 -16 11 -92 -30 86 17 4 69 -48 -100 20 9 -22 91 59 -71 -21 -5 -84 18 103 -2 0 39 -80 -80 51 17 -2 92 12 -92 -9 -4 -59 62 95 -30 -11 13 -93 -39 80 16 8 74 -38 -100 12 1 -26 90 62 -63 -14 -7 -88 12 95 1 7 44 -78 -79 43 8 -1 96 15 -87 -7 -14 -61 61 89 -24 1 11 -96 -40 73 9 16 78 -40 -91 11 -9 -28 94 58 -55 -6 -15 -91 15 89 0 21 46 -85 -73 38 -4 7 101 8 -78 -2 -27 -64 66 81 -23 14 8 -102 -27 63 1 30 81 -49 -81 12 -27 -21 100 44 -50 9 -30 -93 28 75 -6 38 40 -93 -56 34 -19 21 102 -8 -66 5 -45 -56 80 62 -21 32 -10 -107 -8 52 -11 50 73 -64 -61 10 -45 -5 106 23 -39 19 -50 -86 47 55 -8 58 22 -100 -33 21 -33 46 96 -28 -45 7 -68 -37 87 38 -10 47 -38 -103 12 31 -12 73 53 -77 -34 1 -62 24 101 -1 -16 21 -77 -64 62 28 5 75 -11 -97 -8 2 -32 73 75 -44 -17 -5 -86 -4 89 11 12 48 -70 -81 31 3 5 95 18 -77 -7 -23 -62 59 80 -18 12 4 -99 -28 62 3 32 74 -51 -79 10 -28 -11 100 39 -46 10 -36 -85 37 69 -5 45 22 -96 -42 30 -18 38 92 -26 -54 4 -57 -35 90 43 -16 36 -34 -97 14 41 -6 67 43 -80 -38 4 -49 31 99 -6 -22 11 -75 -54 64 32 9 64 -25 -95 1 6 -18 80 61 -55 -19 -14 -78 19 88 2 13 29 -83 -64 41 6 20 89 -12 -77 -3 -30 -38 81 63 -28 10 -20 -98 5 62 1 45 48 -76 -59 17 -30 19 100 3 -47 6 -55 -57 69 49 -6 47 -16 -100 -8 29 -13 67 64 -60 -39 -4 -62 13 96 11 -9 22 -74 -65 50 23 12 76 -10 -90 -8 -10 -29 78 68 -39 -9 -18 -85 7 76 7 26 36 -78 -62 27 -9 22 95 -4 -61 -2 -45 -46 75 56 -16 30 -24 -98 3 45 -5 61 50 -74 -45 3 -45 26 99 0 -25 8 -74 -53 64 32 9 62 -29 -93 -2 4 -13 82 54 -54 -17 -20 -73 28 81 2 17 18 -90 -50 41 2 31 83 -28 -70 0 -39 -23 90 44 -27 16 -40 -88 27 53 2 55 23 -87 -35 11 -29 48 89 -24 -32 -2 -72 -23 82 27 6 43 -55 -84 21 10 7 86 21 -69 -15 -24 -51 59 75 -15 10 -8 -94 -16 57 7 42 58 -61 -61 7 -32 14 97 13 -37 5 -58 -59 59 48 4 49 -18 -96 -9 15 -10 74 57 -56 -27 -14 -67 24 86 4 7 16 -85 -51 45 9 28 77 -32 -73 -1 -29 -14 89 42 -33 7 -42 -78 32 55 4 50 10 -91 -33 14 -19 56 77 -33 -35 -9 -68 -7 86 19 5 30 -68 -73 30 14 16 82 -1 -75 -13 -26 -33 76 63 -23 8 -27 -89 9 57 6 46 32 -80 -46 9 -25 38 91 -14 -37 -3 -67 -27 77 31 6 39 -50 -84 17 13 8 82 16 -68 -18 -25 -47 61 72 -13 9 -17 -91 -11 52 5 49 47 -70 -53 5 -32 27 93 -2 -32 -1 -66 -43 67 34 10 48 -41 -87 6 8 2 83 30 -59 -19 -28 -55 52 71 -7 17 -8 -92 -18 44 4 50 54 -60 -52 1 -41 22 92 6 -24 3 -69 -49 58 33 15 52 -37 -84 2 1 -2 83 36 -54 -14 -33 -61 47 69 -1 25 -6 -92 -21 37 1 53 59 -56 -47 -6 -45 20 92 7 -15 4 -75 -51 55 25 22 59 -37 -80 -3 -12 0 87 33 -44 -8 -40 -60 50 59 1 36 -12 -91 -17 27 -2 61 55 -55 -40 -11 -51 27 85 5 -3 3 -80 -39 50 16 29 60 -43 -72 -2 -24 7 89 24 -35 -1 -53 -57 53 48 6 46 -23 -90 -7 15 -2 74 45 -55 -25 -21 -56 41 77 0 13 -3 -85 -26 43 6 48 58 -52 -56 -4 -37 21 91 10 -24 -1 -67 -46 59 34 16 51 -40 -79 0 -3 5 85 26 -52 -15 -39 -53 55 61 -1 26 -21 -91 -8 33 3 62 42 -63 -38 -13 -41 43 81 -6 -7 -8 -81 -23 59 18 35 45 -61 -65 4 -19 25 87 4 -41 -7 -58 -35 68 39 6 33 -45 -81 12 13 11 78 16 -63 -18 -30 -38 65 64 -11 11 -28 -85 4 46 12 56 26 -74 -36 -1 -26 52 78 -17 -22 -17 -76 -6 69 17 26 27 -72 -56 18 -4 36 79 -18 -52 -13 -53 -12 79 33 -3 17 -61 -69 29 25 20 70 -8 -74 -15 -23 -15 80 47 -27 -3 -43 -71 31 54 11 46 -3 -86 -23 9 -8 67 56 -40 -27 -23 -62 27 74 7 17 0 -84 -32 35 7 49 56 -48 -51 -9 -42 23 86 10 -14 -2 -73 -40 54 26 27 50 -47 -71 2 -13 16 89 14 -41 -9 -54 -40 64 45 7 34 -40 -81 6 17 10 76 18 -63 -20 -30 -35 63 60 -11 10 -32 -84 7 45 13 57 16 -75 -33 -4 -21 56 71 -24 -17 -25 -73 8 67 15 31 13 -80 -43 18 -5 49 68 -32 -43 -14 -54 10 79 17 5 5 -74 -48 38 16 36 62 -36 -61 -7 -31 11 85 19 -24 -2 -63 -48 53 36 20 43 -41 -76 -1 -2 12 84 17 -49 -14 -45 -39 63 52 1 23 -39 -80 10 26 14 69 14 -68 -23 -22 -28 68 59 -16 1 -36 -77 15 49 15 50 8 -78 -30 1 -12 64 61 -31 -23 -29 -64 21 67 12 25 -1 -84 -32 25 3 57 57 -47 -43 -18 -47 29 78 6 -1 -7 -79 -26 47 17 42 44 -56 -54 -2 -23 34 84 -3 -28 -14 -69 -19 65 26 20 29 -66 -59 13 0 34 77 -15 -50 -14 -50 -9 78 31 0 13 -65 -60 32 22 26 62 -26 -67 -12 -27 4 85 27 -25 -5 -57 -52 48 39 18 47 -35 -76 -3 -1 13 81 19 -48 -16 -46 -37 62 49 2 22 -43 -78 10 22 18 70 4 -64 -22 -27 -19 73 50 -15 1 -44 -71 27 43 17 52 -10 -80 -21 -4 -4 74 43 -37 -17 -40 -57 42 58 8 28 -23 -85 -10 21 9 69 28 -58 -28 -25 -36 55 62 -6 7 -32 -80 5 44 16 54 14 -74 -30 -8 -16 64 59 -25 -17 -33 -66 23 61 14 35 -6 -82 -26 16 1 65 48 -47 -31 -29 -46 42 68 4 11 -21 -81 -11 39 14 54 27 -65 -38 -12 -25 56 67 -15 -11 -29 -73 9 54 18 40 8 -79 -34 8 -3 61 58 -35 -29 -28 -56 30 69 12 18 -12 -83 -20 29 12 55 38 -57 -38 -17 -32 49 70 -4 -6 -24 -77 1 51 18 45 13 -76 -37 0 -11 60 60 -29 -24 -30 -61 24 63 17 26 -9 -83 -23 23 7 62 41 -51 -36 -23 -39 45 68 0 3 -25 -77 1 45 16 52 17 -70 -35 -8 -14 61 61 -21 -16 -33 -65 24 60 16 34 -10 -79 -24 13 6 66 43 -47 -30 -31 -42 49 64 2 12 -27 -80 0 36 18 59 14 -66 -32 -17 -17 67 56 -17 -9 -39 -65 28 50 17 42 -14 -80 -18 4 5 70 34 -43 -23 -38 -41 52 53 4 19 -38 -76 5 25 20 65 6 -66 -25 -26 -13 73 46 -14 -2 -51 -61 31 40 23 49 -25 -74 -12 -7 12 81 23 -37 -15 -50 -35 59 44 13 24 -51 -70 10 11 31 70 -7 -57 -19 -39 -2 76 32 -7 2 -64 -49 36 29 33 48 -39 -63 -9 -19 25 80 7 -28 -16 -62 -19 62 27 24 21 -63 -54 11 3 44 66 -26 -41 -20 -46 16 75 18 6 -7 -75 -31 37 18 47 39 -55 -47 -10 -24 46 72 -7 -13 -26 -69 5 57 21 38 5 -75 -34 6 2 64 49 -36 -27 -33 -50 42 62 10 16 -27 -80 -6 29 18 63 15 -62 -29 -25 -17 67 50 -12 -5 -49 -62 30 41 24 46 -23 -73 -14 -7 13 76 23 -37 -18 -51 -29 60 40 12 19 -54 -64 12 13 34 67 -15 -53 -18 -39 7 76 23 -5 -7 -69 -38 41 25 38 38 -51 -54 -8 -16 41 74 -7 -23 -22 -64 3 62 23 29 4 -74 -35 13 5 59 50 -39 -35 -31 -43 42 65 5 10 -29 -73 -1 34 20 56 8 -64 -27 -18 -8 70 44 -21 -11 -49 -52 38 44 23 38 -35 -72 -6 -1 22 77 8 -44 -22 -49 -17 68 37 10 9 -64 -51 23 16 39 54 -36 -53 -17 -31 27 75 9 -11 -18 -72 -15 49 24 41 18 -67 -41 -1 -7 58 61 -25 -25 -34 -55 33 60 15 23 -21 -79 -13 18 17 66 16 -56 -28 -34 -19 66 47 -6 0 -54 -59 28 33 28 49 -29 -65 -12 -16 23 80 11 -29 -21 -58 -19 58 30 24 15 -65 -50 11 6 50 57 -31 -40 -25 -44 30 69 11 8 -21 -75 -11 36 21 54 18 -64 -31 -17 -10 67 50 -18 -13 -47 -56 35 45 24 38 -33 -70 -8 -1 23 75 9 -42 -23 -48 -12 68 32 10 5 -66 -46 25 17 45 50 -41 -48 -19 -29 37 72 4 -9 -26 -70 1 49 22 44 2 -71 -32 -2 2 68 44 -31 -22 -44 -42 48 51 15 21 -42 -70 3 17 30 66 -7 -55 -22 -39 5 76 27 -3 -9 -68 -34 38 25 41 33 -56 -49 -9 -13 49 66 -14 -19 -33 -59 20 59 20 30 -17 -76 -16 12 13 69 22 -50 -27 -39 -21 64 45 5 5 -57 -57 24 27 36 53 -33 -58 -16 -24 30 76 7 -17 -24 -66 -9 55 26 34 10 -70 -36 6 5 61 45 -35 -29 -36 -39 47 56 10 15 -41 -70 8 23 29 60 -11 -59 -21 -28 9 74 24 -13 -12 -66 -30 47 27 35 22 -61 -48 -3 -5 54 59 -21 -27 -35 -51 29 60 18 23 -27 -73 -10 17 23 65 7 -56 -27 -34 -7 71 35 -6 -4 -61 -43 36 29 37 37 -48 -52 -11 -13 43 70 -9 -24 -31 -60 13 56 25 29 -16 -75 -21 13 16 68 24 -47 -28 -39 -19 65 44 2 -1 -58 -54 27 26 38 47 -38 -56 -16 -21 36 71 -1 -18 -28 -67 4 54 23 35 -4 -73 -28 4 13 68 30 -38 -26 -42 -25 59 45 10 9 -55 -58 17 21 40 53 -33 -52 -20 -29 32 72 5 -10 -26 -71 -3 48 25 40 0 -70 -30 -5 5 70 34 -33 -24 -47 -31 55 43 17 15 -55 -57 11 15 41 55 -27 -48 -24 -35 32 69 10 -1 -28 -72 -4 42 24 48 1 -66 -28 -15 6 70 32 -26 -19 -54 -32 53 37 23 17 -59 -54 7 7 47 57 -28 -41 -28 -39 34 65 10 6 -31 -71 -1 33 28 54 -4 -64 -26 -20 8 73 27 -20 -17 -59 -27 52 33 31 17 -62 -47 2 3 55 52 -28 -32 -34 -41 39 59 12 15 -39 -68 5 24 31 60 -11 -58 -24 -31 17 74 20 -11 -17 -66 -18 47 28 41 11 -65 -38 -4 2 63 42 -30 -23 -44 -40 48 49 16 16 -51 -62 8 15 39 56 -24 -48 -23 -36 29 68 12 -2 -29 -69 -2 42 25 48 -2 -66 -27 -12 9 72 29 -25 -21 -54 -25 55 35 25 13 -65 -46 7 9 54 47 -36 -37 -31 -33 46 58 8 6 -43 -66 11 30 30 53 -21 -59 -20 -22 24 73 11 -18 -24 -64 -6 53 27 36 0 -71 -30 4 13 66 29 -39 -27 -43 -21 61 41 11 4 -59 -49 21 21 46 44 -40 -46 -22 -24 46 62 -2 -8 -40 -63 18 42 28 43 -26 -68 -14 -6 29 72 4 -32 -26 -54 3 61 25 20 -10 -72 -27 20 20 60 21 -50 -33 -32 -10 65 40 -2 -8 -60 -43 34 30 40 33 -52 -50 -11 -8 53 58 -15 -20 -41 -50 32 53 21 26 -38 -67 -3 10 34 66 -10 -45 -28 -39 19 69 18 6 -22 -71 -12 35 27 54 4 -62 -28 -18 6 69 31 -18 -20 -59 -25 50 32 30 13 -63 -43 3 7 58 42 -33 -31 -40 -31 51 48 12 8 -53 -55 13 23 41 50 -32 -50 -22 -24 39 65 2 -11 -37 -62 13 43 27 40 -22 -69 -15 -5 24 71 6 -35 -28 -54 4 61 27 21 -12 -73 -24 18 22 62 16 -50 -31 -33 -4 67 35 -3 -11 -65 -34 36 30 44 23 -56 -42 -11 -3 58 51 -21 -23 -45 -40 44 44 22 20 -51 -58 5 11 47 55 -26 -40 -31 -36 36 61 10 4 -38 -64 6 29 32 51 -22 -59 -22 -20 29 71 7 -17 -30 -61 3 52 27 34 -16 -69 -23 4 21 67 12 -39 -29 -47 -3 64 29 11 -11 -70 -27 27 25 55 19 -55 -33 -26 -3 69 38 -8 -16 -60 -34 39 33 36 19 -59 -45 -6 2 58 46 -26 -28 -43 -34 47 45 19 12 -55 -55 10 17 45 47 -35 -44 -25 -27 46 61 3 -4 -44 -58 17 37 34 41 -31 -59 -16 -11 38 66 -4 -24 -36 -53 21 52 26 28 -29 -68 -9 12 33 63 -5 -45 -30 -40 18 67 22 5 -26 -70 -8 32 29 52 -3 -60 -26 -19 18 70 19 -19 -24 -61 -9 52 31 33 -5 -69 -30 4 18 68 22 -38 -28 -48 -11 63 33 14 -4 -69 -32 23 22 54 22 -54 -37 -25 -4 66 40 -9 -15 -58 -33 39 33 36 18 -60 -43 -5 3 61 42 -27 -29 -46 -32 51 44 17 8 -60 -49 13 18 51 41 -41 -41 -30 -21 55 52 1 -6 -53 -49 27 32 38 33 -46 -51 -11 -7 52 55 -14 -24 -45 -44 36 47 22 20 -47 -59 1 11 47 55 -25 -39 -32 -35 42 59 10 2 -42 -60 14 30 39 43 -33 -56 -21 -17 41 64 -3 -17 -41 -56 23 46 28 30 -37 -62 -7 3 40 62 -12 -38 -33 -43 31 60 17 10 -39 -68 4 26 36 53 -22 -52 -25 -24 34 65 8 -13 -37 -60 12 45 29 38 -28 -64 -14 -4 36 64 -5 -30 -35 -49 21 58 23 19 -33 -66 -4 17 35 57 -13 -47 -27 -31 27 67 13 -5 -35 -66 7 37 32 44 -22 -62 -18 -12 32 67 0 -25 -34 -55 16 54 27 25 -30 -68 -9 9 34 62 -9 -43 -31 -36 26 64 15 2 -34 -65 3 32 34 48 -19 -56 -25 -18 32 68 6 -18 -37 -58 14 49 28 30 -29 -65 -10 4 37 63 -6 -37 -32 -42 28 62 19 10 -36 -64 0 25 34 53 -22 -53 -25 -22 34 64 6 -11 -39 -57 13 42 30 36 -34 -62 -13 -2 40 62 -11 -32 -37 -43 30 54 21 18 -41 -62 2 17 42 54 -28 -45 -29 -27 43 60 7 -5 -45 -57 19 36 37 36 -41 -55 -16 -9 48 60 -11 -25 -42 -44 37 46 22 19 -50 -56 3 13 51 47 -30 -37 -35 -26 48 52 8 -1 -56 -50 23 29 43 32 -45 -45 -19 -5 58 49 -10 -20 -52 -36 41 38 31 13 -59 -43 1 11 61 38 -33 -31 -42 -18 55 41 14 -4 -63 -38 22 25 52 22 -50 -36 -26 -1 65 35 -12 -20 -61 -21 44 31 38 3 -64 -32 -3 17 68 22 -32 -30 -49 -3 59 28 21 -14 -69 -21 18 28 59 4 -50 -30 -34 16 67 20 -3 -30 -65 -4 38 32 44 -17 -61 -23 -10 31 67 4 -26 -34 -53 19 53 26 22 -34 -64 -7 12 41 57 -19 -42 -32 -34 37 60 13 0 -45 -57 13 31 39 41 -38 -50 -21 -11 50 54 -8 -19 -49 -43 36 40 31 17 -53 -48 0 10 57 41 -32 -33 -42 -18 55 42 12 -6 -63 -37 20 25 53 19 -50 -35 -26 3 66 32 -10 -23 -62 -17 43 33 37 -3 -66 -30 -3 24 68 12 -30 -31 -50 7 59 27 16 -26 -67 -11 19 33 56 -12 -50 -29 -32 29 63 11 -6 -41 -60 14 35 35 37 -35 -56 -17 -5 47 57 -10 -24 -43 -42 37 45 24 14 -54 -51 5 14 53 39 -35 -35 -34 -16 56 44 5 -10 -64 -33 30 29 49 14 -56 -36 -18 9 66 29 -18 -26 -57 -13 49 30 33 -13 -67 -22 4 28 65 4 -38 -33 -42 19 62 22 10 -34 -64 -1 26 38 49 -26 -51 -26 -19 41 61 2 -14 -48 -49 28 39 35 25 -48 -50 -9 2 55 47 -24 -32 -47 -25 51 41 19 -1 -64 -37 14 24 58 19 -46 -35
0.00000 0.04991 0.09963 0.14917 0.19852 0.24770 0.29670 0.34552 0.39417 0.44265 0.49096 0.53910 0.58708 0.63488 0.68253 0.73002 0.77734 0.82451 0.87152 0.91837 0.96507 1.01162 1.05802 1.10427 1.15037 1.19633 1.24214 1.28781 1.33333 1.37872 1.42396 1.46907 1.51404 1.55887 1.60357 1.64814 1.69257 1.73687 1.78105 1.82509 1.86901 1.91280 1.95646 2.00000 2.04342 2.08671 2.12988 2.17294 2.21587 2.25869 2.30139 2.34397 2.38643 2.42879 2.47103 2.51315 2.55517 2.59707 2.63886 2.68055 2.72213 2.76360 2.80496 2.84621 2.88737 2.92841 2.96936 3.01020 3.05094 3.09158 3.13212 3.17256 3.21290 3.25314 3.29329 3.33333 3.37329 3.41314 3.45290 3.49257 3.53215 3.57163 3.61102 3.65032 3.68953 3.72865 3.76767 3.80661 3.84546 3.88423 3.92291 3.96150 4.00000 4.03842 4.07675 4.11500 4.15317 4.19125 4.22925 4.26717 4.30501 4.34276 4.38044 4.41804 4.45555 4.49299 4.53035 4.56763 4.60483 4.64196 4.67901 4.71598 4.75288 4.78970 4.82645 4.86313 4.89973 4.93625 4.97271 5.00909 5.04540 5.08164 5.11780 5.15390 5.18993 5.22588 5.26177 5.29758 5.33333 5.36901 5.40463 5.44017 5.47565 5.51106 5.54640 5.58168 5.61689 5.65204 5.68712 5.72214 5.75709 5.79198 5.82681 5.86157 5.89627 5.93091 5.96549 6.00000 6.03445 6.06884 6.10317 6.13744 6.17165 6.20580 6.23989 6.27392 6.30789 6.34181 6.37566 6.40946 6.44320 6.47688 6.51050 6.54407 6.57758 6.61103 6.64443 6.67777 6.71106 6.74429 6.77747 6.81059 6.84366 6.87668 6.90964 6.94254 6.97539 7.00820 7.04094 7.07364 7.10628 7.13887 7.17141 7.20390 7.23633 7.26872 7.30105 7.33333 7.36557 7.39775 7.42988 7.46197 7.49400 7.52598 7.55792 7.58981 7.62164 7.65343 7.68518 7.71687 7.74852 7.78012 7.81167 7.84317 7.87463 7.90604 7.93741 7.96873 8.00000 8.03123 8.06241 8.09354 8.12464 8.15568 8.18668 8.21764 8.24855 8.27942 8.31024 8.34102 8.37176 8.40245 8.43310 8.46371 8.49427 8.52480 8.55527 8.58571 8.61610 8.64646 8.67677 8.70703 8.73726 8.76745 8.79759 8.82769 8.85776 8.88778 8.91776 8.94770 8.97760 9.00746 9.03728 9.06706 9.09681 9.12651 9.15617 9.18579 9.21538 9.24493 9.27443 9.30390 9.33333 9.36273 9.39208 9.42140 9.45068 9.47992 9.50912 9.53829 9.56742 9.59651 9.62557 9.65459 9.68357 9.71251 9.74142 9.77030 9.79914 9.82794 9.85670 9.88543 9.91413 9.94279 9.97141 10.00000 10.02855 10.05707 10.08556 10.11401 10.14242 10.17080 10.19915 10.22746 10.25574 10.28399 10.31220 10.34037 10.36852 10.39663 10.42471 10.45275 10.48076 10.50874 10.53669 10.56460 10.59248 10.62033 10.64814 10.67592 10.70368 10.73139 10.75908 10.78674 10.81436 10.84195 10.86951 10.89704 10.92454 10.95201 10.97944 11.00685 11.03422 11.06157 11.08888 11.11616 11.14341 11.17063 11.19783 11.22499 11.25212 11.27922 11.30629 11.33333 11.36035 11.38733 11.41428 11.44121 11.46810 11.49497 11.52180 11.54861 11.57539 11.60214 11.62886 11.65555 11.68222 11.70885 11.73546 11.76204 11.78859 11.81511 11.84161 11.86808 11.89452 11.92093 11.94731 11.97367 12.00000 12.02630 12.05258 12.07882 12.10505 12.13124 12.15741 12.18355 12.20966 12.23575 12.26181 12.28784 12.31385 12.33983 12.36578 12.39171 12.41761 12.44349 12.46934 12.49516 12.52096 12.54673 12.57248 12.59820 12.62390 12.64957 12.67521 12.70083 12.72643 12.75200 12.77754 12.80306 12.82856 12.85403 12.87947 12.90489 12.93029 12.95566 12.98101 13.00633 13.03163 13.05690 13.08215 13.10738 13.13258 13.15776 13.18291 13.20804 13.23315 13.25823 13.28329 13.30832 13.33333 13.35832 13.38329 13.40823 13.43315 13.45804 13.48291 13.50776 13.53259 13.55739 13.58217 13.60693 13.63166 13.65638 13.68107 13.70573 13.73038 13.75500 13.77960 13.80418 13.82873 13.85326 13.87778 13.90226 13.92673 13.95118 13.97560 14.00000 14.02438 14.04874 14.07307 14.09739 14.12168 14.14595 14.17020 14.19443 14.21864 14.24282 14.26699 14.29113 14.31526 14.33936 14.36344 14.38750 14.41154 14.43555 14.45955 14.48353 14.50748 14.53142 14.55533 14.57923 14.60310 14.62696 14.65079 14.67460 14.69839 14.72217 14.74592 14.76965 14.79336 14.81706 14.84073 14.86438 14.88801 14.91163 14.93522 14.95879 14.98235 15.00588 15.02940 15.05289 15.07637 15.09982 15.12326 15.14668 15.17008 15.19346 15.21682 15.24016 15.26348 15.28678 15.31007 15.33333 15.35658 15.37981 15.40302 15.42621 15.44938 15.47253 15.49566 15.51878 15.54188 15.56496 15.58802 15.61106 15.63408 15.65709 15.68007 15.70304 15.72599 15.74893 15.77184 15.79474 15.81761 15.84048 15.86332 15.88614 15.90895 15.93174 15.95451 15.97726 16.00000 16.02272 16.04542 16.06810 16.09077 16.11342 16.13605 16.15866 16.18126 16.20384 16.22640 16.24894 16.27147 16.29398 16.31647 16.33895 16.36141 16.38385 16.40628 16.42869 16.45108 16.47345 16.49581 16.51815 16.54048 16.56278 16.58507 16.60735 16.62961 16.65185 16.67407 16.69628 16.71847 16.74065 16.76281 16.78495 16.80708 16.82919 16.85128 16.87336 16.89542 16.91747 16.93950 16.96151 16.98351 17.00549 17.02746 17.04941 17.07134 17.09326 17.11517 17.13705 17.15892 17.18078 17.20262 17.22444 17.24625 17.26805 17.28982 17.31159 17.33333 17.35506 17.37678 17.39848 17.42017 17.44184 17.46349 17.48513 17.50676 17.52837 17.54996 17.57154 17.59310 17.61465 17.63619 17.65770 17.67921 17.70070 17.72217 17.74363 17.76508 17.78651 17.80792 17.82932 17.85071 17.87208 17.89344 17.91478 17.93611 17.95742 17.97872 18.00000 18.02127 18.04252 18.06376 18.08499 18.10620 18.12740 18.14858 18.16975 18.19091 18.21205 18.23317 18.25429 18.27539 18.29647 18.31754 18.33860 18.35964 18.38067 18.40168 18.42268 18.44367 18.46464 18.48560 18.50654 18.52748 18.54839 18.56930 18.59019 18.61106 18.63193 18.65277 18.67361 18.69443 18.71524 18.73604 18.75682 18.77759 18.79834 18.81908 18.83981 18.86052 18.88123 18.90191 18.92259 18.94325 18.96390 18.98453 19.00515 19.02576 19.04636 19.06694 19.08751 19.10807 19.12861 19.14914 19.16966 19.19016 19.21065 19.23113 19.25160 19.27205 19.29249 19.31292 19.33333 19.35374 19.37412 19.39450 19.41486 19.43522 19.45555 19.47588 19.49619 19.51649 19.53678 19.55706 19.57732 19.59757 19.61781 19.63803 19.65825 19.67845 19.69864 19.71881 19.73898 19.75913 19.77927 19.79940 19.81951 19.83961 19.85970 19.87978 19.89985 19.91990 19.93995 19.95998 19.97999
