1 40 50 38 27 15 -16 -51 -59 -35 -4 13 29 49 51 25 -18 -38 -41 -38 -32 -7 35 57 47 23 5 -14 -42 -58 -43 -3 26 36 41 45 28 -15 -48 -51 -32 -21 -3 28 56 53 23 -9 -23 -38 -52 -43 -5 32 45 40 34 22 -10 -49 -58 -35 -9 7 26 51 53 25 -17 -37 -39 -41 -35 -7 36 55 43 23 5 -13 -45 -61 -38 -2 20 33 43 48 24 -19 -48 -46 -33 -25 -1 34 60 47 15 -8 -20 -41 -56 -38 4 36 42 39 34 16 -24 -56 -51 -27 -6 11 37 57 48 7 -23 -33 -40 -46 -30 11 47 50 36 21 4 -28 -57 -52 -20 10 24 37 51 42 2 -37 -47 -38 -30 -16 18 54 54 27 4 -12 -33 -54 -48 -9 25 37 40 44 29 -11 -48 -52 -35 -15 0 30 57 54 21 -15 -30 -37 -50 -36 2 40 49 37 27 11 -22 -58 -55 -25 5 17 36 53 44 5 -32 -41 -40 -36 -20 19 53 55 28 10 -8 -35 -57 -47 -8 23 34 41 44 27 -13 -49 -48 -34 -22 0 33 61 49 14 -13 -27 -42 -54 -33 10 42 45 37 28 9 -33 -58 -46 -17 3 21 45 58 33 -9 -33 -39 -42 -39 -11 34 56 45 22 8 -16 -48 -58 -33 5 25 34 48 46 12 -32 -49 -41 -29 -16 14 52 60 32 -1 -14 -33 -53 -48 -8 31 43 39 37 23 -17 -53 -54 -29 -7 11 34 59 46 6 -24 -34 -41 -45 -25 21 52 47 30 17 -5 -40 -61 -42 -6 19 30 46 51 19 -23 -45 -42 -35 -23 7 47 58 34 7 -10 -31 -54 -49 -12 25 40 37 41 27 -14 -51 -52 -29 -13 6 34 60 44 6 -21 -31 -44 -48 -22 24 49 42 33 20 -10 -45 -61 -36 -4 14 32 52 48 12 -29 -41 -40 -38 -23 18 52 52 28 7 -10 -39 -60 -43 -1 27 36 43 44 17 -30 -54 -42 -26 -12 13 50 58 29 -5 -23 -35 -50 -44 -2 36 47 39 30 13 -25 -57 -50 -22 2 20 46 58 32 -12 -38 -40 -40 -36 -4 42 54 39 17 2 -26 -56 -52 -16 16 29 39 48 31 -14 -46 -43 -32 -22 1 42 63 40 5 -13 -32 -52 -52 -16 29 43 39 37 21 -18 -53 -50 -24 -5 12 41 59 38 -4 -30 -35 -43 -41 -7 38 52 38 23 7 -25 -56 -54 -17 12 27 42 51 32 -15 -46 -43 -35 -28 2 45 60 37 8 -9 -34 -56 -49 -11 29 39 39 40 18 -26 -55 -46 -25 -8 15 50 59 27 -11 -27 -37 -48 -37 4 42 47 35 23 4 -36 -60 -44 -9 9 28 50 51 15 -27 -42 -40 -36 -23 20 53 50 25 3 -16 -44 -60 -35 9 31 36 44 39 -2 -43 -53 -34 -21 -2 34 60 44 7 -17 -29 -48 -50 -16 28 46 38 33 18 -20 -58 -52 -22 0 18 43 58 32 -13 -37 -37 -40 -34 5 46 53 32 15 -5 -39 -61 -41 -1 25 34 48 46 8 -36 -47 -38 -28 -8 28 58 48 12 -9 -25 -48 -54 -22 25 42 41 36 23 -18 -55 -52 -23 -3 13 46 59 33 -12 -33 -37 -44 -36 7 47 50 30 17 -3 -40 -62 -40 1 20 32 52 46 4 -37 -45 -38 -30 -7 36 60 41 10 -8 -28 -54 -53 -12 28 39 40 39 17 -28 -58 -44 -22 -4 21 54 55 18 -16 -29 -40 -49 -24 24 51 40 30 17 -16 -54 -56 -22 6 21 41 54 30 -19 -42 -41 -39 -29 11 51 56 28 5 -13 -44 -60 -33 11 31 38 46 37 -9 -47 -50 -32 -17 4 44 63 35 -2 -21 -37 -51 -40 7 41 42 37 29 -1 -45 -59 -34 -4 12 36 57 41 -4 -35 -38 -41 -36 -1 46 56 33 12 -5 -37 -61 -39 2 26 35 45 41 -1 -43 -49 -32 -24 1 40 59 36 2 -17 -34 -54 -43 3 37 42 40 33 0 -45 -57 -32 -10 9 36 59 41 -3 -31 -36 -42 -37 1 46 53 30 19 -6 -41 -62 -33 5 19 35 52 37 -9 -44 -42 -35 -27 7 50 57 29 2 -15 -42 -57 -34 12 38 39 41 29 -13 -51 -49 -27 -10 14 49 60 24 -13 -27 -38 -49 -27 20 49 44 27 15 -18 -57 -54 -19 10 23 46 52 20 -27 -42 -37 -36 -18 28 58 45 14 -2 -26 -55 -52 -8 27 35 42 43 10 -37 -54 -34 -20 -3 35 60 40 2 -22 -35 -50 -42 5 41 44 32 26 -3 -47 -56 -29 -2 15 39 59 33 -16 -36 -40 -41 -28 16 55 46 24 6 -18 -54 -56 -17 19 31 42 48 19 -33 -51 -37 -26 -10 32 60 42 7 -15 -31 -54 -44 0 38 42 38 32 -1 -47 -59 -29 -8 12 43 59 28 -16 -34 -39 -47 -26 21 53 43 25 11 -21 -57 -52 -15 16 30 45 49 10 -36 -45 -37 -29 -5 39 60 35 4 -10 -36 -57 -40 11 37 38 39 31 -14 -53 -49 -25 -8 17 54 56 19 -20 -31 -42 -49 -14 35 49 36 27 5 -36 -61 -37 -4 14 33 55 40 -9 -41 -38 -37 -27 13 55 50 23 3 -17 -52 -57 -14 24 34 40 45 10 -38 -52 -35 -19 0 39 63 37 -4 -23 -37 -53 -34 17 47 40 33 20 -20 -56 -49 -15 4 22 52 52 7 -32 -39 -40 -37 0 45 54 32 12 -8 -45 -60 -27 14 29 38 51 23 -29 -51 -39 -28 -10 33 61 42 3 -14 -34 -54 -42 8 39 39 37 26 -15 -54 -51 -20 -1 21 54 54 11 -27 -35 -42 -41 -5 44 52 32 17 -7 -49 -60 -26 9 26 42 52 21 -29 -47 -37 -31 -9 34 59 39 7 -10 -37 -57 -35 14 37 40 42 25 -20 -56 -42 -20 -4 28 60 46 2 -26 -36 -47 -41 9 48 45 32 19 -15 -56 -52 -15 10 26 50 53 7 -37 -41 -39 -32 5 50 56 25 5 -16 -51 -58 -15 23 36 43 44 10 -40 -53 -32 -18 3 45 59 26 -10 -26 -44 -52 -19 30 47 36 28 9 -40 -62 -32 -2 15 41 59 30 -20 -38 -39 -42 -18 33 55 37 16 -3 -38 -60 -36 10 29 38 50 27 -25 -51 -40 -26 -10 35 64 40 -1 -16 -36 -57 -35 19 42 38 37 20 -32 -58 -41 -12 6 35 58 38 -11 -33 -38 -47 -26 27 53 39 20 5 -34 -62 -38 3 23 36 54 31 -22 -46 -39 -29 -14 31 61 38 7 -9 -36 -59 -33 15 38 38 42 20 -30 -56 -36 -16 2 35 61 35 -11 -28 -39 -49 -24 28 51 37 26 6 -38 -61 -32 2 18 39 57 24 -27 -43 -37 -36 -10 40 58 32 6 -12 -46 -58 -22 22 34 40 45 9 -43 -53 -30 -17 8 48 60 22 -13 -27 -45 -50 -6 38 44 34 26 -5 -52 -55 -18 5 23 54 52 3 -34 -38 -39 -32 12 53 46 20 7 -23 -57 -47 -1 26 35 49 34 -18 -50 -41 -26 -13 27 59 41 4 -17 -37 -56 -30 22 44 39 36 14 -37 -57 -36 -8 10 43 59 23 -22 -34 -39 -44 -8 44 51 30 15 -8 -50 -57 -14 17 27 49 47 -1 -42 -43 -32 -23 19 58 45 14 -7 -32 -58 -42 11 37 39 41 24 -29 -58 -38 -16 3 37 60 30 -11 -29 -42 -52 -13 38 48 34 24 -3 -50 -58 -19 8 24 49 49 0 -40 -41 -37 -28 16 58 47 16 0 -30 -59 -41 11 34 34 46 22 -30 -54 -37 -21 0 46 60 25 -12 -26 -43 -49 -9 40 44 36 26 -10 -56 -50 -15 5 29 54 44 -8 -38 -35 -41 -25 27 58 38 15 -3 -39 -61 -28 14 29 42 47 11 -41 -48 -31 -22 11 55 54 15 -11 -30 -51 -43 9 42 39 37 20 -30 -58 -35 -9 10 42 61 25 -21 -33 -42 -43 -6 47 50 28 14 -17 -56 -51 -6 19 33 52 36 -19 -46 -39 -32 -13 38 61 31 -1 -14 -46 -58 -15 29 38 39 35 -6 -54 -50 -21 -6 25 59 42 -6 -28 -37 -49 -23 31 51 34 23 0 -47 -59 -21 9 23 51 48 0 -38 -39 -37 -25 25 59 39 10 -6 -39 -60 -27 22 34 41 45 6 -47 -49 -25 -14 18 59 47 3 -21 -35 -52 -33 23 47 37 31 8 -45 -60 -25 2 20 52 54 5 -35 -40 -39 -29 21 58 40 16 -2 -38 -61 -28 16 31 42 47 3 -45 -45 -30 -17 21 58 45 4 -17 -35 -57 -29 26 44 38 34 3 -46 -56 -22 -2 24 57 48 -4 -30 -36 -46 -25 31 54 35 19 -5 -49 -59 -16 17 28 48 43 -10 -45 -39 -32 -17 32 61 34 2 -16 -45 -58 -11 33 38 40 33 -14 -57 -44 -17 -2 36 63 31 -15 -27 -42 -48 -5 45 47 30 18 -21 -60 -44 -2 17 36 55 23 -30 -42 -37 -32 5 52 51 17 1 -27 -59 -40 14 32 38 45 13 -41 -53 -28 -15 15 58 51 5 -21 -34 -52 -30 26 48 36 30 2 -49 -54 -18 6 24 56 45 -12 -38 -38 -41 -14 42 55 29 11 -14 -55 -51 -5 26 33 49 29 -26 -49 -34 -24 0 49 57 17 -11 -29 -55 -41 17 43 37 36 12 -42 -59 -24 -3 19 55 51 -1 -32 -35 -46 -26 34 53 32 16 -8 -54 -55 -9 20 32 53 35 -22 -46 -36 -31 -4 49 56 18 -6 -26 -55 -42 11 38 37 41 14 -42 -54 -27 -8 18 58 47 -1 -30 -38 -52 -23 34 49 32 22 -9 -56 -50 -7 15 35 56 31 -27 -42 -39 -34 3 55 51 16 -1 -31 -62 -33 16 33 38 43 2 -48 -48 -24 -12 27 62 37 -7 -26 -42 -50 -7 44 44 33 20 -26 -60 -38 -4 14 46 57 9 -34 -37 -39 -29 24 58 36 13 -7 -47 -58 -13 22 33 49 37 -23 -54 -37 -24 0 49 58 16 -12 -29 -56 -36 18 44 37 36 5 -48 -52 -20 -1 26 60 38 -14 -33 -38 -43 -6 48 47 25 11 -27 -63 -37 9 24 42 49 5 -45 -41 -31 -19 31 62 32 1 -18 -48 -53 -2 37 37 39 25 -33 -58 -31 -11 13 54 52 1 -26 -36 -49 -24 36 49 32 22 -13 -60 -47 -3 15 38 58 18 -35 -41 -35 -27 18 59 40 8 -10 -44 -59 -13 29 35 44 33 -25 -55 -36 -18 5 51 55 8 -19 -33 -54 -29 28 47 33 28 -8 -60 -49 -9 10 36 58 21 -31 -37 -40 -34 17 58 38 14 -4 -48 -59 -14 24 32 48 34 -27 -52 -33 -25 6 56 51 8 -15 -35 -59 -23 32 41 36 29 -15 -59 -42 -10 7 43 58 14 -28 -34 -44 -30 27 52 33 17 -9 -54 -54 -5 23 35 54 23 -35 -45 -33 -25 17 61 41 4 -13 -46 -57 -8 34 37 41 27 -34 -57 -29 -10 14 56 49 -3 -26 -37 -49 -14 40 46 29 17 -26 -63 -35 5 20 46 52 -4 -42 -38 -37 -15 41 54 22 2 -23 -60 -41 15 33 38 43 2 -51 -44 -22 -7 37 62 23 -16 -26 -49 -41 18 46 36 28 1 -54 -54 -10 7 33 60 24 -28 -39 -39 -35 20 58 39 13 -6 -49 -56 -6 27 34 50 24 -39 -50 -30 -20 19 61 39 -1 -19 -46 -54 -1 41 36 37 16 -41 -60 -24 -2 24 61 41 -15 -32 -38 -43 4 52 42 22 3 -43 -62 -17 17 29 51 34 -27 -44 -35 -26 8 59 45 6 -12 -43 -59 -11 33 36 41 23 -36 -56 -29 -10 18 59 44 -9 -26 -40 -48 -2 50 40 26 10 -38 -59 -17 11 26 56 37 -25 -41 -34 -35 9 58 42 9 -7 -45 -56 -9 29 36 47 23 -38 -54 -30 -15 22 61 38 -9 -25 -44 -49 7 47 37 32 8 -48 -56 -15 6 32 59 27 -27 -36 -39 -32 21 61 36 12 -10 -53 -54 3 28 38 52 12 -45 -46 -27 -15 34 65 26 -10 -25 -52 -41 23 43 36 34 -6 -57 -44 -8 8 46 57 8 -31 -34 -47 -19 40 52 24 13 -25 -63 -34 13 25 48 44 -13 -49 -37 -29 1 56 50 8 -11 -38 -61 -15 33 37 39 25 -38 -58 -26 -8 21 63 37 -15 -29 -42 -45 13 53 38 26 1 -53 -56 -6 15 35 56 15 -39 -39 -37 -22 35 60 25 2 -23 -60 -40 17 33 40 41 -12 -56 -36 -18 4 53 53 2 -21 -37 -53 -11 43 42 30 15 -39 -61 -22 4 26 60 35 -26 -38 -39 -33 19 58 35 13 -11 -55 -51 6 28 39 50 2 -49 -43 -26 -7 45 58 15 -13 -32 -57 -21 35 39 36 27 -32 -61 -28 -3 21 60 39 -18 -33 -40 -41 12 55 36 18 -4 -57 -53 0 22 38 54 8 -45 -39 -31 -11 45 58 16 -6 -32 -60 -22 30 36 40 29 -31 -58 -27 -8 21 60 38 -15 -28 -44 -43 16 52 34 24 -6 -59 -46 1 16 42 54 0 -42 -38 -35 -9 51 53 14 -3 -37 -60 -15 28 33 46 23 -40 -52 -26 -11 29 65 26 -14 -25 -52 -35 28 47 34 26 -19 -62 -34 3 18 54 46 -14 -40 -35 -39 7 58 40 12 -5 -55 -52 2 28 37 49 5 -51 -40 -25 -7 49 56 10 -15 -34 -58 -15 40 39 37 17 -44 -56 -18 0 31 63 20 -29 -35 -43 -29 33 53 26 13 -27 -65 -29 14 27 52 37 -29 -48 -32 -26 19 63 33 0 -18 -55 -45 18 38 36 39 -13 -60 -35 -13 9 55 47 -9 -28 -40 -47 8 52 37 23 -4 -55 -49 0 19 42 56 -2 -43 -37 -36 -3 55 47 11 -4 -45 -59 -3 33 34 48 8 -50 -44 -20 -6 46 58 6 -20 -36 -53 -10 45 40 30 11 -46 -58 -13 7 35 62 14 -36 -35 -42 -20 45 52 18 5 -36 -64 -14 25 32 50 21 -43 -44 -27 -14 39 62 15 -12 -30 -58 -20 36 38 36 20 -40 -57 -18 0 32 63 21 -30 -32 -46 -22 43 50 24 9 -35 -64 -18 18 31 57 24 -39 -43 -33 -20 37 59 18 -5 -31 -61 -19 36 36 42 23 -44 -53 -20 -4 35 62 16 -25 -32 -50 -19 45 47 25 13 -44 -60 -11 13 34 59 15 -42 -39 -36 -15 48 54 14 -3 -40 -62 -9 34 34 46 13 -49 -44 -20 -3 47 60 6 -21 -37 -55 -4 45 39 30 4 -54 -50 -6 12 43 56 -5 -37 -35 -42 2 57 39 12 -8 -54 -51 9 27 39 46 -12 -52 -31 -23 9 61 39 -7 -19 -49 -46 19 44 34 32 -20 -64 -29 -4 19 61 37 -20 -33 -41 -36 29 55 24 12 -27 -64 -24 15 28 53 27 -39 -43 -30 -18 40 59 14 -5 -31 -63 -14 37 35 42 14 -49 -48 -15 0 46 58 3 -29 -35 -51 0 51 35 23 -1 -59 -46 2 16 47 50 -16 -42 -36 -34 14 63 33 4 -17 -60 -38 22 34 44 34 -31 -56 -24 -12 29 67 21 -19 -27 -56 -24 43 42 31 15 -47 -58 -9 9 41 60 4 -39 -35 -41 -4 58 42 11 -5 -55 -50 10 29 41 46 -17 -54 -32 -20 19 65 32 -8 -22 -55 -34 33 40 35 24 -39 -60 -19 1 34 63 12 -32 -35 -46 -11 54 42 19 1 -51 -53 4 20 42 53 -11 -48 -33 -30 14 63 35 -3 -20 -57 -36 27 35 38 30 -38 -56 -19 -4 36 64 11 -27 -33 -51 -10 48 38 25 4 -56 -51 2 16 46 50 -15 -43 -33 -34 20 62 27 3 -20 -64 -29 27 32 46 26 -44 -49 -22 -8 43 61 5 -21 -36 -55 4 48 34 30 -5 -62 -39 2 18 55 39 -25 -38 -37 -29 36 57 22 6 -34 -64 -13 26 32 50 9 -51 -38 -23 -2 59 46 -4 -17 -49 -46 23 43 32 30 -28 -62 -23 -1 28 62 20 -32 -34 -47 -13 55 41 18 2 -55 -51 6 22 44 47 -21 -50 -31 -24 26 64 24 -5 -27 -62 -20 35 34 42 12 -54 -46 -14 2 53 52 -9 -28 -41 -45 22 53 29 20 -25 -65 -20 14 29 58 15 -43 -36 -36 -8 56 46 6 -8 -51 -50 18 34 39 40 -28 -55 -26 -13 32 64 15 -19 -32 -56 -9 49 37 30 0 -61 -42 0 16 57 42 -26 -37 -37 -30 38 55 18 4 -38 -63 -5 27 33 50 -7 -54 -31 -25 13 64 32 -10 -21 -58 -29 37 38 36 18 -50 -52 -9 5 48 55 -11 -34 -38 -44 23 56 25 15 -28 -66 -18 20 31 56 10 -49 -35 -31 0 61 41 -2 -16 -57 -39 29 35 40 27 -42 -54 -15 -2 42 58 -1 -28 -38 -50 15 54 29 23 -23 -65 -22 13 28 59 16 -42 -34 -37 -5 60 40 6 -10 -59 -41 22 33 43 30 -42 -50 -21 -9 47 59 0 -22 -38 -51 17 48 30 27 -26 -65 -21 6 29 62 8 -40 -34 -42 2 59 34 11 -14 -64 -35 19 31 50 26 -46 -44 -24 -8 55 51 -3 -18 -49 -45 27 41 35 28 -38 -59 -14 2 40 61 -3 -34 -37 -45 17 59 28 15 -25 -66 -17 20 29 56 7 -50 -34 -31 5 65 33 -6 -19 -61 -28 33 32 41 15 -54 -44 -12 4 58 45 -17 -27 -48 -35 38 47 27 12 -48 -56 -3 17 46 51 -19 -41 -34 -29 35 60 16 -2 -38 -62 2 33 36 46 -14 -58 -27 -15 25 66 15 -20 -31 -55 -3 48 35 32 -10 -66 -29 5 22 63 21 -37 -33 -42 -7 60 37 10 -11 -65 -35 23 28 48 23 -47 -42 -22 -3 59 45 -6 -19 -54 -37 33 41 33 19 -52 -50 -8 7 53 49 -18 -33 -41 -34 41 51 21 7 -48 -56 5 22 43 47 -27 -45 -30 -24 43 61 8 -11 -44 -56 14 40 36 37 -31 -57 -17 -5 39 63 -1 -27 -38 -47 21 54 27 20 -34 -65 -10 13 37 57 -8 -48 -32 -33 24 64 18 0 -34 -64 -2 34 34 45 -17 -59 -29 -14 31 66 11 -21 -34 -55 6 50 31 29 -23 -65 -17 5 32 62 1 -41 -31 -41 16 63 24 9 -29 -65 -10 29 34 52 -8 -55 -28 -23 24 69 17 -15 -32 -60 3 45 33 35 -18 -64 -22 -1 30 65 5 -32 -33 -46 17 60 25 13 -30 -66 -8 22 36 56 -11 -50 -32 -28 28 66 14 -7 -37 -61 5 39 34 39 -27 -60 -19 -8 38 62 -2 -27 -37 -50 24 51 24 19 -39 -62 -4 14 44 54 -20 -44 -32 -28 41 57 10 -4 -48 -55 19 33 40 35 -40 -49 -17 -8 51 52 -10 -22 -49 -37 36 43 29 13 -53 -49 1 13 56 38 -32 -31 -40 -17 54 42 11 -5 -64 -37 22 26 52 17 -53 -36 -24 6 67 31 -12 -24 -59 -14 45 32 36 -10 -64 -25 -4 26 65 9 -34 -32 -47 13 60 26 16 -30 -67 -6 21 38 55 -19 -48 -30 -26 37 62 8 -8 -47 -53 21 35 36 30 -44 -52 -12 -1 54 47 -20 -27 -47 -31 47 41 24 5 -61 -41 11 21 59 24 -43 -33 -38 2 64 32 2 -21 -65 -13 34 33 47 -10 -60 -27 -14 30 65 7 -21 -37 -54 18 50 28 24 -40 -60 -5 10 48 53 -26 -37 -36 -26 49 49 11 -4 -58 -41 23 27 51 19 -53 -38 -23 6 67 27 -14 -27 -61 -7 46 30 37 -18 -64 -19 -1 34 63 -4 -33 -36 -41 33 55 18 10 -47 -55 11 23 49 36 -40 -40 -30 -8 60 42 -4 -18 -63 -22 39 32 43 -3 -63 -28 -10 24 67 8 -28 -35 -51 19 53 23 20 -41 -61 0 15 47 47 -31 -38 -32 -20 56 43 2 -12 -63 -31 31 30 48 4 -60 -30 -16 21 68 13 -20 -35 -57 14 50 29 27 -41 -62 -5 9 50 47 -28 -35 -38 -23 55 42 10 -8 -65 -29 27 27 57 4 -58 -28 -23 23 69 8 -15 -37 -58 20 43 31 30 -45 -53 -5 5 56 44 -28 -28 -44 -17 57 35 15 -14 -70 -20 21 32 60 -9 -51 -28 -27 35 64 7 -9 -50 -50 29 37 38 22 -55 -42 -11 8 68 29 -27 -28 -54 1 57 28 21 -28 -69 -6 15 43 56 -26 -41 -32 -23 52 47 3 -8 -63 -31 33 29 49 1 -60 -26 -16 27 67 5 -22 -37 -51 27 45 27 20 -52 -52 3 13 58 32 -40 -31 -42 -1 63 26 8 -27 -67 -2 28 36 47 -33 -48 -24 -15 57 50 -11 -17 -55 -26 44 32 38 -7 -67 -20 -3 31 63 -6 -34 -36 -42 39 50 18 5 -59 -46 16 23 58 15 -52 -31 -30 17 69 16 -9 -39 -58 18 36 35 32 -50 -48 -12 3 66 33 -27 -27 -54 -2 57 28 22 -30 -65 -3 13 42 51 -31 -40 -34 -18 60 41 2 -15 -67 -17 35 30 48 -15 -60 -21 -13 44 58 -10 -21 -49 -33 45 38 28 0 -68 -26 6 26 65 -7 -39 -32 -38 40 55 11 1 -59 -42 25 25 52 9 -57 -29 -26 23 67 7 -12 -42 -53 28 39 33 20 -59 -40 -1 17 65 15 -36 -31 -47 20 58 19 12 -47 -56 13 19 52 27 -50 -33 -31 9 68 21 -7 -34 -61 16 37 33 31 -49 -48 -10 5 65 29 -28 -29 -55 9 55 24 23 -41 -62 5 15 51 38 -42 -32 -35 -1 68 24 1 -31 -65 8 32 37 39 -44 -45 -14 -1 67 30 -21 -26 -59 4 52 28 28 -41 -58 0 9 56 39 -39 -31 -43 0 63 24 10 -34 -66 7 25 43 40 -44 -40 -21 -1 69 27 -14 -27 -63 9 46 30 31 -47 -52 -1 7 64 29 -34 -28 -50 9 61 21 15 -44 -60 14 19 50 31 -50 -34 -30 11 71 16 -6 -36 -60 21 35 35 28 -56 -39 -8 11 69 14 -30 -33 -52 26 50 20 15 -58 -43 14 18 63 11 -49 -28 -36 28 61 8 -1 -53 -44 30 27 47 7 -61 -27 -18 32 66 -5 -21 -47 -41 46 37 29 -1 -70 -21 7 32 62 -17 -38 -35 -29 54 42 10 -10 -72 -14 29 31 53 -25 -52 -21 -15 60 43 -12 -19 -62 -6 49 28 35 -34 -59 -7 3 59 37 -34 -27 -50 5 61 22 13 -44 -60 11 21 53 28 -53 -30 -32 17 70 8 -7 -45 -52 32 31 40 10 -64 -28 -10 27 68 -7 -27 -40 -39 48 39 23 -2 -71 -19 15 33 61 -23 -42 -32 -24 63 37 1 -17 -70 -6 36 32 45 -40 -50 -15 -3 67 31 -23 -26 -61 14 50 25 23 -52 -49 8 13 65 14 -41 -29 -43 32 56 8 6 -63 -38 29 26 55 -7 -56 -19 -21 47 53 -12 -14 -60 -19 49 28 38 -28 -63 -6 0 57 40 -34 -27 -51 7 62 20 14 -45 -56 15 19 57 19 -54 -27 -32 27 66 1 -7 -53 -41 40 29 44 -7 -67 -17 -10 44 57 -22 -23 -51 -17 60 26 23 -31 -68 3 13 53 37 -46 -30 -37 13 68 11 2 -47 -53 30 27 48 8 -64 -22 -16 38 64 -13 -19 -52 -29 51 27 31 -23 -68 -4 6 51 43 -39 -28 -43 6 67 16 7 -47 -57 24 24 52 13 -60 -24 -24 35 63 -9 -13 -55 -31 49 28 39 -21 -66 -6 1 56 43 -35 -26 -50 6 63 16 16 -51 -53 20 19 60 8 -55 -25 -32 42 58 -4 -8 -64 -24 44 28 44 -28 -59 -9 -3 63 35 -30 -26 -56 17 56 19 19 -61 -43 14 21 63 -5 -49 -26 -32 52 47 -1 -12 -70 -7 36 32 44 -42 -45 -14 -1 73 16 -21 -32 -57 33 40 25 12 -68 -23 6 31 65 -23 -38 -37 -22 66 27 9 -26 -67 13 24 43 32 -57 -29 -25 21 71 -2 -12 -51 -40 47 29 39 -17 -70 -9 0 54 46 -36 -25 -51 6 64 15 14 -54 -48 22 20 58 -1 -53 -23 -29 52 50 -9 -15 -69 -3 45 28 40 -50 -47 -8 6 73 10 -29 -34 -49 44 43 23 0 -74 -12 12 38 56 -38 -35 -36 -4 73 15 1 -40 -60 28 26 47 7 -64 -20 -17 44 58 -21 -17 -57 -11 55 22 30 -48 -52 8 11 69 10 -44 -26 -42 46 49 5 -5 -74 -12 31 34 50 -45 -41 -20 2 74 10 -14 -40 -54 42 31 36 -2 -72 -12 -3 48 53 -36 -24 -49 4 65 14 18 -56 -47 23 20 62 -7 -52 -23 -25 60 41 -8 -18 -70 9 40 31 30 -62 -33 -7 19 71 -12 -23 -45 -31 61 28 25 -26 -69 8 10 58 28 -50 -25 -40 34 60 -1 -2 -66 -19 39 26 50 -40 -50 -12 1 73 15 -20 -32 -54 42 37 29 -2 -73 -9 5 46 50 -42 -27 -44 11 67 9 10 -58 -43 33 22 57 -17 -56 -16 -17 68 31 -15 -27 -65 27 41 30 16 -71 -23 -3 36 63 -29 -27 -46 -7 68 17 16 -49 -54 23 17 63 -4 -54 -22 -26 61 40 -11 -21 -69 17 38 34 25 -68 -27 -10 31 69 -21 -23 -50 -15 64 20 25 -47 -54 17 13 65 -1 -50 -25 -33 59 39 -1 -19 -72 15 31 39 27 -65 -26 -17 32 66 -18 -19 -55 -16 59 21 32 -50 -51 10 12 69 -6 -40 -28 -35 63 33 5 -22 -74 17 21 46 24 -62 -21 -23 39 61 -16 -13 -66 -4 50 24 34 -59 -40 0 17 71 -15 -31 -39 -28 68 23 18 -35 -63 20 17 59 9 -57 -21 -29 56 45 -10 -15 -71 14 39 32 27 -69 -24 -8 35 67 -24 -21 -53 -6 63 17 24 -57 -46 18 17 68 -15 -45 -28 -24 74 24 1 -34 -64 31 24 48 2 -66 -14 -16 57 43 -25 -21 -63 27 48 25 14 -74 -17 5 37 58 -41 -26 -44 9 69 6 9 -64 -34 34 24 58 -36 -48 -17 -3 76 8 -14 -42 -50 50 26 37 -23 -67 2 -3 68 21 -41 -23 -50 51 42 13 -8 -78 5 17 48 36 -60 -20 -33 38 61 -12 -7 -71 -2 45 27 35 -66 -30 -7 23 72 -22 -21 -52 -14 64 16 27 -55 -47 21 19 69 -21 -42 -29 -18 74 16 1 -41 -57 38 21 55 -14 -63 -9 -12 71 23 -24 -29 -57 44 34 27 -6 -76 1 3 57 33 -48 -20 -46 45 48 1 -6 -79 4 25 39 33 -63 -23 -26 37 63 -20 -10 -66 4 49 23 33 -68 -27 1 28 68 -34 -22 -49 -1 67 11 17 -66 -33 26 24 62 -39 -37 -27 0 77 -1 -2 -55 -38 51 23 47 -40 -51 -3 3 78 -5 -26 -40 -35 66 22 27 -40 -60 20 12 69 -9 -47 -25 -26 72 21 0 -37 -63 38 22 54 -13 -64 -7 -14 72 20 -23 -31 -57 50 29 30 -18 -74 8 3 65 18 -48 -22 -43 62 36 4 -21 -76 24 21 51 10 -65 -13 -24 63 38 -19 -23 -70 38 32 34 0 -76 -2 -5 61 33 -43 -21 -55 48 42 11 -10 -80 12 16 53 23 -63 -16 -35 57 44 -15 -17 -71 29 31 37 9 -75 -7 -12 59 39 -36 -20 -61 43 42 20 -2 -80 6 10 57 27 -55 -17 -42 56 44 -5 -16 -74 24 25 44 11 -72 -10 -19 62 37 -30 -22 -64 44 37 29 -8 -76 7 1 62 24 -50 -21 -47 59 33 5 -21 -75 28 19 56 3 -63 -11 -25 72 25 -16 -27 -63 50 27 40 -17 -71 5 -2 74 6 -38 -29 -41 65 24 18 -34 -65 27 14 66 -14 -52 -21 -19 78 10 -4 -46 -48 51 18 51 -38 -53 -2 4 81 -14 -23 -45 -24 68 13 30 -57 -44 23 18 71 -38 -31 -33 3 78 -4 5 -68 -19 42 23 49 -64 -28 -17 27 71 -26 -11 -66 9 55 16 23 -79 -10 6 43 51 -51 -16 -51 39 52 -1 -2 -82 14 23 46 22 -70 -11 -28 64 35 -20 -22 -69 46 28 37 -11 -75 6 -4 75 8 -39 -27 -40 70 18 19 -39 -58 31 14 69 -29 -46 -21 -12 83 -3 -2 -58 -31 52 16 49 -63 -35 -5 22 74 -33 -14 -57 8 61 10 19 -80 -7 13 41 48 -60 -15 -47 47 50 -7 -9 -80 29 23 45 7 -72 -6 -19 73 21 -25 -28 -55 61 20 36 -35 -63 16 6 77 -21 -35 -32 -16 78 4 14 -65 -31 37 21 58 -61 -26 -25 25 73 -24 -4 -73 15 46 24 20 -84 -3 -7 58 37 -48 -17 -58 59 32 14 -18 -77 31 8 68 -13 -52 -17 -22 85 3 -1 -52 -40 55 15 51 -60 -36 -5 21 75 -35 -14 -62 14 60 10 18 -83 1 12 50 37 -61 -14 -43 63 35 -5 -22 -74 42 17 55 -20 -60 -2 -10 85 -8 -15 -50 -29 68 10 37 -70 -30 12 26 68 -50 -16 -50 31 62 -5 3 -85 19 20 49 14 -70 -5 -30 76 20 -16 -31 -58 60 14 45 -45 -55 10 7 81 -33 -21 -50 1 70 -1 19 -85 -4 20 39 42 -69 -10 -39 61 39 -14 -20 -75 49 16 50 -24 -62 5 -6 84 -19 -18 -47 -18 71 5 28 -77 -17 17 32 55 -63 -13 -46 51 49 -9 -12 -81 39 18 53 -13 -64 -1 -12 87 -9 -16 -49 -27 68 7 36 -74 -23 9 31 61 -56 -13 -53 45 48 -2 -7 -85 35 12 59 -9 -64 -5 -20 87 -7 -7 -54 -29 64 10 44 -74 -19 0 35 61 -51 -10 -62 51 43 8 -11 -82 33 5 68 -16 -53 -15 -19 87 -11 3 -65 -20 55 17 48 -80 -12 -15 47 51 -45 -13 -68 60 28 22 -24 -74 31 3 77 -30 -36 -29 -6 83 -13 12 -77 1 36 29 35 -83 -1 -27 66 30 -32 -24 -63 68 14 37 -48 -53 20 9 79 -49 -20 -47 22 69 -9 8 -89 24 16 52 9 -72 0 -27 88 1 -8 -48 -38 65 7 46 -77 -21 -1 35 61 -54 -6 -63 57 35 12 -17 -79 38 4 75 -33 -44 -20 -4 86 -20 7 -79 8 43 25 28 -85 5 -20 74 18 -36 -26 -52 79 6 34 -62 -37 27 20 68 -64 -11 -49 47 51 -12 -8 -84 49 12 61 -24 -59 0 -8 91 -28 -6 -65 5 62 8 25 -93 10 -6 66 18 -54 -16 -44 85 2 18 -62 -36 42 16 65 -76 -13 -33 53 51 -30 -10 -76 60 16 47 -35 -59 17 0 88 -45 -13 -57 20 61 -4 12 -93 28 5 63 -1 -60 -7 -27 94 -13 5 -68 -16 53 14 42 -87 3 -20 67 28 -42 -19 -58 80 5 35 -61 -37 25 18 71 -69 -7 -49 55 46 -11 -13 -80 55 6 62 -44 -48 -4 8 88 -41 -1 -77 33 43 18 2 -89 26 -9 82 -21 -34 -30 -16 85 -16 22 -89 10 25 41 26 -80 4 -34 91 -1 -8 -49 -33 72 4 47 -88 -4 -10 51 42 -55 -9 -62 83 6 26 -56 -45 41 13 71 -75 -8 -43 56 49 -23 -11 -77 64 6 59 -52 -44 4 12 83 -53 -1 -73 48 37 15 -12 -86 40 -3 85 -43 -29 -35 8 80 -23 12 -92 41 16 51 -8 -72 8 -19 99 -31 -2 -68 7 58 6 25 -98 25 -12 79 -7 -45 -23 -27 94 -17 26 -89 9 26 39 29 -83 9 -37 94 -9 -5 -54 -26 69 2 47 -99 8 -15 67 22 -50 -14 -51 92 -8 32 -77 -19 30 28 53 -85 3 -49 84 10 -6 -42 -48 69 1 58 -89 -3 -17 55 43 -48 -9 -66 86 -1 38 -68 -31 26 23 66 -78 2 -57 81 19 -1 -37 -61 63 -1 67 -84 -6 -26 52 46 -44 -8 -72 83 -1 50 -67 -34 17 24 70 -73 2 -66 77 19 10 -39 -58 57 2 74 -84 -5 -37 58 43 -32 -14 -74 79 -2 58 -75 -24 4 32 66 -67 4 -72 83 7 26 -52 -49 43 7 77 -87 1 -51 71 27 -17 -25 -67 74 -5 65 -86 -10 -14 51 50 -54 -5 -71 90 -5 41 -72 -26 27 23 62 -84 8 -59 91 2 8 -52 -43 64 2 62 -95 11 -35 78 18 -32 -27 -55 89 -11 51 -100 6 -3 56 31 -67 -4 -53 102 -18 31 -83 -3 33 31 39 -92 16 -43 103 -20 -1 -62 -12 65 3 38 -106 29 -23 91 -20 -30 -35 -16 88 -21 33 -107 38 -1 71 -16 -57 -7 -17 103 -42 18 -97 46 19 43 -12 -77 25 -16 106 -60 6 -77 46 41 11 -8 -88 52 -12 95 -73 -7 -53 47 53 -23 -6 -89 75 -9 78 -79 -16 -19 42 59 -54 0 -83 94 -10 53 -78 -19 14 33 55 -80 9 -66 103 -13 26 -74 -17 42 17 51 -98 23 -49 107 -20 1 -63 -10 66 0 38 -109 38 -29 100 -34 -20 -45 0 79 -23 25 -110 59 -14 86 -45 -34 -20 11 85 -47 15 -102 77 -5 64 -62 -39 6 17 81 -72 14 -87 93 -7 42 -67 -31 32 17 69 -93 18 -64 104 -14 18 -68 -16 54 11 50 -107 29 -45 110 -30 -4 -64 3 68 -5 28 -111 51 -26 102 -56 -14 -49 24 70 -24 10 -104 75 -19 88 -78 -12 -30 42 58 -48 2 -87 97 -20 68 -95 0 -7 52 36 -65 2 -62 112 -31 47 -106 22 8 56 10 -74 11 -35 115 -54 30 -104 57 15 45 -23 -72 27 -13 105 -79 18 -93 84 7 30 -50 -51 45 5 82 -99 22 -71 107 -14 17 -68 -19 57 6 51 -112 34 -46 116 -44 6 -73 20 57 1 14 -105 59 -28 111 -81 7 -68 60 39 -9 -15 -82 79 -19 89 -109 20 -53 90 6 -19 -36 -43 89 -17 61 -123 50 -36 104 -38 -20 -45 5 81 -26 24 -115 76 -25 101 -82 -3 -42 49 52 -38 -3 -85 99 -27 81 -114 23 -35 83 5 -40 -21 -37 102 -36 51 -126 61 -26 97 -50 -26 -31 15 82 -48 17 -109 96 -27 91 -99 4 -28 63 36 -48 -5 -69 110 -35 65 -126 45 -26 91 -25 -38 -23 -11 98 -47 35 -121 88 -26 97 -84 -7 -29 48 52 -50 0 -85 110 -33 77 -124 38 -30 90 -12 -39 -26 -20 101 -43 43 -127 83 -33 104 -81 -6 -38 47 55 -43 0 -88 105 -34 86 -126 38 -42 97 -15 -27 -34 -19 93 -34 43 -129 77 -39 114 -88 3 -53 59 45 -28 -10 -82 97 -28 91 -131 44 -55 113 -33 -5 -58 -1 76 -15 32 -121 76 -42 126 -101 23 -79 82 17 3 -38 -59 79 -15 82 -128 51 -68 132 -57 24 -86 36 42 16 1 -96 60 -30 120 -108 38 -99 114 -21 37 -79 -14 41 19 49 -108 43 -63 139 -78 45 -121 79 -4 59 -51 -50 23 5 88 -96 34 -98 135 -51 69 -125 41 -9 72 -13 -60 1 -21 112 -69 44 -129 113 -41 101 -112 15 -35 72 19 -47 -11 -54 115 -45 67 -142 82 -49 125 -85 9 -62 58 41 -19 -13 -81 96 -33 96 -141 58 -76 134 -61 22 -90 37 40 13 -3 -95 65 -31 121 -122 48 -106 133 -42 54 -106 20 18 43 12 -91 32 -41 133 -92 51 -133 121 -41 90 -108 9 -19 63 28 -64 1 -57 126 -60 66 -147 98 -52 126 -102 16 -61 73 27 -20 -23 -64 100 -34 82 -146 76 -70 145 -91 40 -102 80 12 28 -42 -60 56 -7 90 -123 51 -95 156 -76 66 -136 79 -18 79 -54 -39 2 15 83 -82 27 -105 138 -62 94 -154 76 -53 123 -68 0 -55 38 58 -30 0 -100 100 -40 107 -148 68 -89 150 -74 42 -112 60 17 37 -27 -70 47 -13 105 -117 50 -109 155 -74 80 -147 77 -33 98 -61 -23 -25 24 74 -60 16 -104 126 -55 106 -159 81 -76 147 -84 28 -93 68 25 18 -31 -69 66 -16 95 -131 59 -98 160 -90 73 -149 99 -32 94 -83 -14 -14 42 55 -67 11 -81 132 -63 83 -160 102 -71 148 -117 41 -94 104 -5 19 -60 -29 63 1 54 -123 60 -69 154 -113 69 -144 138 -55 96 -128 34 -29 85 -8 -44 -18 -19 102 -57 44 -138 119 -62 135 -153 69 -99 152 -67 45 -110 53 18 40 -28 -69 40 -10 101 -113 47 -109 158 -81 91 -165 102 -60 133 -105 21 -67 78 17 -12 -36 -48 88 -21 66 -140 81 -71 158 -126 69 -139 145 -59 87 -131 41 -22 84 -22 -45 -16 -1 96 -61 30 -122 127 -58 121 -164 85 -95 162 -99 54 -127 97 -13 59 -73 -24 22 31 52 -91 25 -65 140 -84 71 -158 130 -70 139 -152 65 -93 141 -58 32 -97 42 30 30 -22 -75 47 -9 99 -118 48 -103 160 -87 90 -170 117 -67 141 -129 44 -82 113 -21 14 -73 2 54 11 15 -104 60 -35 127 -122 59 -122 161 -83 97 -168 102 -64 138 -110 28 -79 95 1 8 -58 -21 63 6 34 -114 61 -47 138 -119 61 -133 158 -80 105 -166 94 -68 140 -100 28 -85 91 3 16 -62 -24 54 10 35 -107 51 -46 133 -109 57 -134 153 -74 110 -167 93 -75 149 -108 39 -99 103 -11 35 -79 -7 32 33 17 -90 29 -29 121 -91 44 -125 143 -67 110 -167 96 -83 159 -118 57 -124 125 -36 64 -111 25 1 68 -19 -50 -8 8 86 -56 13 -96 118 -46 90 -154 88 -79 161 -125 68 -136 150 -64 94 -145 68 -42 114 -71 -2 -58 64 31 -9 -40 -42 71 -2 44 -117 56 -44 132 -112 53 -126 150 -72 101 -164 96 -74 146 -120 50 -108 124 -36 51 -108 34 5 66 -34 -43 -6 25 65 -59 -2 -68 111 -38 62 -138 88 -57 141 -132 62 -117 158 -77 87 -158 99 -54 127 -115 34 -78 115 -28 23 -89 32 25 39 -33 -56 19 20 64 -81 10 -58 119 -54 51 -137 101 -50 126 -143 64 -101 159 -89 68 -149 115 -48 112 -129 45 -64 121 -52 16 -89 60 14 37 -57 -29 23 39 25 -71 1 -20 101 -53 20 -105 106 -36 90 -141 67 -70 150 -105 59 -135 137 -57 99 -151 75 -60 139 -97 33 -100 113 -27 48 -105 33 -1 74 -45 -30 -21 46 42 -30 -33 -33 78 -6 22 -101 55 -20 102 -103 33 -82 136 -63 63 -144 105 -51 124 -137 58 -92 149 -81 58 -137 108 -39 101 -124 40 -58 120 -54 16 -91 22 49 5 -45 -33 28 47 0 -48 -27 33 46 -4 -49 -25 36 45 -11 -51 -19 39 40 -18 -50 -14 42 39 -20 -50 -7 45 32 -25 -48 -3 48 29 -30 -46 4 49 23 -33 -47 8 50 18 -41 -41 15 47 14 -42 -38 22 50 7 -46 -33 28 48 1 -49 -29 32 45 -5 -49 -23 38 42 -12 -50 -15 39 39 -18 -52 -10 43 33 -24 -48 -3 47 31 -30 -46 3 48 26 -35 -43 10 49 16 -41 -40 19 51 12 -43 -35 25 48 4 -46 -30 31 45 -5 -48 -22 35 44 -10 -53 -16 41 39 -19 -49 -9 46 34 -26 -49 -3 48 26 -31 -46 7 51 20 -38 -41 16 50 13 -42 -38 22 49 5 -46 -30 29 48 -4 -49 -24 35 42 -11 -52 -16 41 40 -22 -49 -9 44 32 -27 -47 1 48 25 -32 -44 11 50 20 -39 -40 18 50 10 -45 -33 26 48 1 -49 -26 34 45 -7 -49 -19 38 40 -17 -48 -9 46 36 -26 -46 0 48 29 -33 -45 8 51 17 -39 -41 19 51 10 -44 -32 28 48 -1 -47 -23 35 45 -10 -49 -15 40 39 -21 -50 -7 46 30 -30 -48 6 49 21 -35 -42 13 48 13 -41 -35 23 49 2 -47 -30 34 45 -7 -49 -16 40 38 -19 -50 -9 47 32 -27 -47 4 51 24 -36 -44 12 50 15 -43 -36 24 50 2 -47 -27 33 43 -9 -49 -16 39 39 -20 -51 -8 45 29 -29 -45 4 48 22 -37 -41 17 50 12 -44 -33 26 47 -2 -49 -25 37 43 -12 -50 -14 44 35 -26 -49 0 48 28 -35 -44 11 49 15 -41 -38 22 49 3 -50 -28 34 45 -10 -49 -18 40 36 -22 -52 -4 46 31 -32 -46 10 49 17 -39 -40 20 51 5 -47 -31 31 46 -8 -50 -19 40 40 -21 -49 -5 46 30 -32 -46 8 50 16 -40 -39 20 50 5 -46 -30 31 47 -10 -49 -18 41 37 -21 -50 -4 47 29 -33 -46 10 50 17 -41 -36 23 47 1 -47 -27 34 43 -13 -50 -13 44 35 -25 -48 2 50 25 -36 -42 14 50 11 -42 -34 27 46 -3 -49 -21 39 41 -19 -47 -7 45 32 -29 -46 8 50 19 -40 -38 21 49 2 -47 -27 32 44 -9 -51 -14 44 36 -26 -48 2 50 22 -36 -42 15 50 10 -45 -33 30 48 -7 -48 -20 40 37 -22 -48 -4 47 27 -35 -45 13 50 11 -44 -33 27 46 -4 -50 -21 39 40 -19 -49 -5 47 29 -34 -45 11 53 12 -43 -35 26 49 -2 -48 -21 39 41 -18 -49 -8 47 28 -32 -45 10 49 14 -44 -36 26 49 -1 -49 -21 40 40 -19 -49 -6 47 29 -33 -44 12 49 12 -44 -35 29 47 -4 -49 -21 39 40 -20 -52 -3 49 26 -33 -41 13 50 10 -45 -31 29 48 -8 -49 -15 41 37 -23 -48 2 50 22 -38 -41 19 48 6 -46 -30 33 43 -12 -49 -10 45 33 -27 -45 7 50 17 -41 -37 23 48 1 -48 -22 37 41 -18 -49 -3 46 28 -35 -45 12 51 10 -47 -30 29 47 -8 -49 -15 43 37 -26 -47 3 51 19 -41 -38 22 49 1 -47 -23 39 42 -17 -49 -5 47 28 -33 -43 14 50 10 -44 -32 31 47 -8 -50 -15 46 34 -27 -46 6 49 18 -42 -38 25 47 0 -48 -22 42 41 -20 -49 -1 47 23 -35 -42 19 50 8 -48 -28 35 45 -17 -50 -8 47 30 -32 -44 12 50 13 -44 -32 30 46 -9 -51 -16 44 34 -28 -46 8 50 17 -43 -36 27 49 -6 -49 -19 41 36 -24 -49 4 49 20 -41 -38 22 49 0 -48 -21 39 41 -20 -48 -1 48 24 -39 -41 18 50 3 -49 -23 38 40 -20 -49 -3 49 25 -37 -39 17 49 5 -48 -26 35 42 -17 -49 -5 48 26 -36 -43 15 49 4 -47 -26 35 42 -15 -50 -6 44 26 -37 -40 16 49 3 -46 -26 36 43 -16 -49 -5 47 26 -35 -43 16 51 4 -46 -27 37 41 -17 -51 -6 47 24 -35 -41 19 51 5 -47 -26 36 41 -18 -50 -3 47 24 -38 -41 20 48 0 -47 -23 38 41 -21 -49 0 49 22 -39 -38 23 50 -2 -50 -19 40 38 -23 -47 5 49 17 -42 -35 25 47 -6 -49 -16 43 34 -31 -47 9 51 15 -44 -33 30 45 -10 -51 -10 45 31 -34 -46 14 49 9 -46 -30 36 43 -17 -51 -5 47 26 -36 -40 19 50 3 -48 -21 40 39 -24 -48 0 49 19 -40 -38 25 47 -5 -52 -17 43 35 -28 -46 10 51 12 -42 -32 33 46 -13 -49 -6 46 27 -35 -43 19 49 3 -49 -23 38 40 -22 -49 3 48 20 -42 -36 28 47 -7 -50 -13 43 33 -31 -46 11 51 9 -47 -30 36 43 -16 -50 -3 48 24 -39 -40 22 50 -3 -48 -19 42 36 -27 -48 8 50 12 -46 -30 31 44 -15 -49 -7 47 28 -36 -42 18 49 -1 -47 -21 40 39 -25 -46 5 49 16 -44 -30 31 45 -12 -50 -8 48 25 -36 -42 16 50 1 -50 -19 41 38 -26 -47 5 52 13 -45 -31 32 44 -13 -50 -5 49 25 -39 -41 22 48 -3 -49 -18 41 34 -29 -44 9 51 11 -46 -30 34 43 -17 -48 -3 48 21 -41 -38 25 46 -6 -50 -13 45 30 -33 -43 16 49 5 -47 -23 39 39 -24 -49 4 50 15 -44 -30 32 45 -16 -50 -7 46 26 -38 -39 21 50 -2 -48 -16 43 33 -31 -43 15 48 7 -48 -25 37 39 -21 -48 4 50 16 -45 -32 33 45 -15 -50 -3 46 21 -39 -39 22 47 -5 -49 -13 44 32 -32 -43 16 49 3 -49 -22 40 37 -27 -48 7 51 13 -46 -29 37 40 -20 -49 1 48 20 -44 -34 28 46 -9 -52 -8 46 25 -36 -39 22 48 -3 -51 -13 43 29 -33 -44 15 49 2 -48 -21 40 37 -27 -45 8 50 11 -46 -27 37 39 -21 -50 3 50 15 -44 -33 33 43 -15 -50 -2 49 20 -41 -36 29 44 -9 -51 -8 46 25 -35 -39 24 48 -4 -48 -13 44 32 -34 -44 19 49 -2 -48 -17 43 35 -32 -43 15 49 5 -47 -22 40 35 -28 -48 8 51 7 -48 -24 38 41 -22 -49 7 51 13 -45 -29 34 40 -21 -49 3 48 16 -44 -32 32 43 -17 -50 1 48 17 -41 -34 31 45 -16 -49 -4 46 21 -40 -37 27 44 -12 -49 -5 48 22 -38 -39 26 45 -11 -51 -7 46 25 -39 -39 26 46 -9 -48 -8 47 26 -38 -40 22 48 -7 -50 -11 45 28 -36 -42 23 46 -5 -50 -12 45 27 -34 -41 23 49 -5 -50 -13 45 29 -37 -41 21 48 -4 -52 -11 45 28 -35 -41 21 50 -5 -50 -12 45 29 -37 -41 22 49 -6 -51 -12 46 29 -36 -38 22 46 -5 -48 -10 46 28 -35 -41 24 49 -8 -49 -10 48 26 -38 -37 24 47 -7 -49 -8 47 26 -38 -39 28 46 -10 -50 -7 46 22 -41 -36 29 45 -13 -49 -4 48 20 -41 -34 31 43 -15 -50 -2 48 19 -43 -31 33 45 -19 -49 2 49 14 -45 -29 35 41 -22 -48 5 49 12 -48 -26 38 38 -26 -47 8 47 8 -48 -23 39 37 -30 -44 13 50 4 -48 -18 41 32 -32 -42 17 47 -2 -50 -15 45 27 -34 -42 22 47 -6 -51 -12 47 24 -38 -38 28 47 -10 -49 -5 48 21 -42 -34 31 43 -17 -49 0 50 17 -45 -29 35 42 -22 -48 7 50 8 -47 -24 40 35 -28 -45 15 50 2 -48 -18 44 30 -35 -42 20 48 -5 -51 -11 47 26 -37 -38 25 46 -12 -50 -4 48 20 -43 -33 33 43 -18 -49 5 52 15 -46 -26 38 39 -28 -46 13 51 3 -49 -18 44 35 -33 -44 20 49 -5 -49 -11 45 26 -38 -36 27 47 -13 -51 -2 50 15 -45 -29 35 40 -24 -47 7 52 7 -48 -23 41 34 -29 -45 18 48 -4 -48 -11 46 27 -40 -38 27 45 -13 -51 -5 49 18 -44 -31 35 41 -23 -49 9 51 8 -48 -21 41 34 -29 -43 17 49 -3 -50 -11 47 26 -41 -37 28 45 -15 -51 1 50 13 -46 -28 38 38 -26 -46 13 50 5 -49 -17 44 30 -37 -40 24 45 -11 -49 -5 49 20 -43 -31 32 41 -22 -49 8 51 8 -49 -20 42 33 -34 -42 20 47 -6 -48 -7 49 21 -41 -33 30 43 -21 -48 5 51 9 -48 -23 42 33 -31 -42 20 47 -7 -48 -8 48 22 -42 -35 30 44 -20 -51 6 50 8 -48 -22 42 34 -33 -42 20 48 -7 -50 -6 49 18 -44 -33 32 43 -20 -48 7 51 6 -49 -19 44 33 -33 -41 23 47 -10 -49 -5 48 16 -43 -29 35 39 -25 -47 12 50 1 -50 -16 44 27 -39 -38 28 45 -13 -49 2 49 11 -46 -26 40 36 -31 -43 19 48 -6 -50 -7 49 21 -43 -32 33 40 -22 -47 9 51 5 -50 -19 43 27 -36 -39 24 45 -13 -51 1 50 11 -45 -27 39 34 -30 -43 19 47 -6 -49 -7 48 19 -44 -30 35 40 -25 -46 10 50 0 -49 -12 47 26 -36 -36 30 46 -19 -47 7 51 8 -48 -20 43 31 -35 -39 23 45 -11 -50 0 51 12 -47 -25 39 35 -31 -43 19 50 -8 -49 -3 47 17 -45 -28 37 39 -29 -45 16 48 -3 -50 -8 48 20 -43 -32 33 40 -25 -47 12 50 1 -50 -15 45 26 -41 -36 33 44 -20 -48 7 48 4 -47 -16 45 26 -38 -38 29 45 -17 -49 6 51 6 -49 -18 44 29 -38 -37 27 45 -17 -49 3 51 6 -47 -19 44 29 -38 -39 28 44 -16 -48 5 49 9 -47 -20 42 29 -35 -39 26 45 -16 -48 5 50 9 -48 -18 42 31 -36 -39 27 46 -17 -47 4 49 8 -49 -18 46 28 -38 -39 27 44 -17 -49 7 52 7 -50 -16 45 29 -38 -35 29 46 -20 -48 7 50 4 -48 -14 47 25 -41 -37 33 42 -24 -47 11 49 -1 -50 -12 47 23 -42 -32 35 40 -25 -45 15 50 -3 -48 -7 49 19 -44 -30 36 35 -30 -44 19 49 -9 -49 -4 47 14 -45 -24 41 31 -33 -40 26 46 -11 -48 3 50 8 -49 -18 44 28 -39 -36 29 43 -19 -49 10 50 1 -51 -11 47 22 -41 -32 35 41 -26 -47 15 49 -5 -49 -4 50 16 -47 -26 41 36 -33 -41 25 46 -14 -49 1 49 8 -49 -18 45 27 -39 -34 30 43 -22 -47 12 49 -1 -49 -11 47 20 -44 -28 38 38 -30 -43 21 47 -10 -47 0 48 10 -46 -19 41 28 -35 -37 30 44 -20 -48 11 50 -1 -50 -10 49 18 -43 -31 38 38 -30 -42 22 49 -11 -49 1 50 8 -49 -19 45 26 -37 -36 32 41 -23 -47 14 49 -4 -50 -6 48 18 -45 -24 41 33 -35 -41 26 45 -17 -46 9 49 5 -50 -12 47 22 -42 -30 36 38 -31 -42 21 49 -12 -49 2 50 9 -45 -17 44 26 -38 -36 33 40 -26 -44 16 49 -8 -48 -2 50 13 -46 -23 41 30 -37 -37 31 43 -24 -47 13 50 -4 -50 -7 47 16 -47 -24 41 33 -34 -37 27 44 -21 -47 11 50 -1 -51 -6 48 16 -46 -26 41 32 -34 -39 27 46 -20 -49 12 51 1 -50 -10 49 16 -46 -25 43 33 -36 -40 27 43 -19 -49 10 50 -2 -51 -6 49 15 -46 -25 42 33 -34 -39 29 42 -21 -46 12 50 -4 -46 -5 49 13 -47 -22 42 29 -38 -38 32 42 -23 -45 17 49 -8 -50 -1 49 12 -48 -18 44 27 -41 -33 35 39 -26 -45 20 46 -12 -50 4 51 6 -50 -14 47 21 -42 -28 39 35 -30 -43 24 46 -17 -48 9 51 1 -50 -8 50 17 -46 -24 42 30 -38 -37 32 42 -24 -46 17 47 -9 -49 -1 50 8 -46 -17 45 22 -43 -31 37 37 -30 -41 23 47 -16 -48 9 50 -2 -50 -6 49 16 -45 -23 44 30 -38 -35 32 41 -28 -45 21 49 -10 -46 4 49 5 -49 -11 48 20 -44 -26 40 33 -34 -39 29 41 -22 -46 16 49 -7 -49 0 51 9 -48 -15 47 23 -42 -30 37 35 -33 -40 27 46 -20 -48 14 47 -6 -50 0 48 9 -50 -17 46 22 -43 -29 38 35 -33 -42 26 43 -21 -47 13 49 -5 -50 -3 50 8 -49 -16 46 22 -46
0.00000 0.04991 0.09963 0.14917 0.19852 0.24770 0.29670 0.34552 0.39417 0.44265 0.49096 0.53910 0.58708 0.63488 0.68253 0.73002 0.77734 0.82451 0.87152 0.91837 0.96507 1.01162 1.05802 1.10427 1.15037 1.19633 1.24214 1.28781 1.33333 1.37872 1.42396 1.46907 1.51404 1.55887 1.60357 1.64814 1.69257 1.73687 1.78105 1.82509 1.86901 1.91280 1.95646 2.00000 2.04342 2.08671 2.12988 2.17294 2.21587 2.25869 2.30139 2.34397 2.38643 2.42879 2.47103 2.51315 2.55517 2.59707 2.63886 2.68055 2.72213 2.76360 2.80496 2.84621 2.88737 2.92841 2.96936 3.01020 3.05094 3.09158 3.13212 3.17256 3.21290 3.25314 3.29329 3.33333 3.37329 3.41314 3.45290 3.49257 3.53215 3.57163 3.61102 3.65032 3.68953 3.72865 3.76767 3.80661 3.84546 3.88423 3.92291 3.96150 4.00000 4.03842 4.07675 4.11500 4.15317 4.19125 4.22925 4.26717 4.30501 4.34276 4.38044 4.41804 4.45555 4.49299 4.53035 4.56763 4.60483 4.64196 4.67901 4.71598 4.75288 4.78970 4.82645 4.86313 4.89973 4.93625 4.97271 5.00909 5.04540 5.08164 5.11780 5.15390 5.18993 5.22588 5.26177 5.29758 5.33333 5.36901 5.40463 5.44017 5.47565 5.51106 5.54640 5.58168 5.61689 5.65204 5.68712 5.72214 5.75709 5.79198 5.82681 5.86157 5.89627 5.93091 5.96549 6.00000 6.03445 6.06884 6.10317 6.13744 6.17165 6.20580 6.23989 6.27392 6.30789 6.34181 6.37566 6.40946 6.44320 6.47688 6.51050 6.54407 6.57758 6.61103 6.64443 6.67777 6.71106 6.74429 6.77747 6.81059 6.84366 6.87668 6.90964 6.94254 6.97539 7.00820 7.04094 7.07364 7.10628 7.13887 7.17141 7.20390 7.23633 7.26872 7.30105 7.33333 7.36557 7.39775 7.42988 7.46197 7.49400 7.52598 7.55792 7.58981 7.62164 7.65343 7.68518 7.71687 7.74852 7.78012 7.81167 7.84317 7.87463 7.90604 7.93741 7.96873 8.00000 8.03123 8.06241 8.09354 8.12464 8.15568 8.18668 8.21764 8.24855 8.27942 8.31024 8.34102 8.37176 8.40245 8.43310 8.46371 8.49427 8.52480 8.55527 8.58571 8.61610 8.64646 8.67677 8.70703 8.73726 8.76745 8.79759 8.82769 8.85776 8.88778 8.91776 8.94770 8.97760 9.00746 9.03728 9.06706 9.09681 9.12651 9.15617 9.18579 9.21538 9.24493 9.27443 9.30390 9.33333 9.36273 9.39208 9.42140 9.45068 9.47992 9.50912 9.53829 9.56742 9.59651 9.62557 9.65459 9.68357 9.71251 9.74142 9.77030 9.79914 9.82794 9.85670 9.88543 9.91413 9.94279 9.97141 10.00000 10.02855 10.05707 10.08556 10.11401 10.14242 10.17080 10.19915 10.22746 10.25574 10.28399 10.31220 10.34037 10.36852 10.39663 10.42471 10.45275 10.48076 10.50874 10.53669 10.56460 10.59248 10.62033 10.64814 10.67592 10.70368 10.73139 10.75908 10.78674 10.81436 10.84195 10.86951 10.89704 10.92454 10.95201 10.97944 11.00685 11.03422 11.06157 11.08888 11.11616 11.14341 11.17063 11.19783 11.22499 11.25212 11.27922 11.30629 11.33333 11.36035 11.38733 11.41428 11.44121 11.46810 11.49497 11.52180 11.54861 11.57539 11.60214 11.62886 11.65555 11.68222 11.70885 11.73546 11.76204 11.78859 11.81511 11.84161 11.86808 11.89452 11.92093 11.94731 11.97367 12.00000 12.02630 12.05258 12.07882 12.10505 12.13124 12.15741 12.18355 12.20966 12.23575 12.26181 12.28784 12.31385 12.33983 12.36578 12.39171 12.41761 12.44349 12.46934 12.49516 12.52096 12.54673 12.57248 12.59820 12.62390 12.64957 12.67521 12.70083 12.72643 12.75200 12.77754 12.80306 12.82856 12.85403 12.87947 12.90489 12.93029 12.95566 12.98101 13.00633 13.03163 13.05690 13.08215 13.10738 13.13258 13.15776 13.18291 13.20804 13.23315 13.25823 13.28329 13.30832 13.33333 13.35832 13.38329 13.40823 13.43315 13.45804 13.48291 13.50776 13.53259 13.55739 13.58217 13.60693 13.63166 13.65638 13.68107 13.70573 13.73038 13.75500 13.77960 13.80418 13.82873 13.85326 13.87778 13.90226 13.92673 13.95118 13.97560 14.00000 14.02438 14.04874 14.07307 14.09739 14.12168 14.14595 14.17020 14.19443 14.21864 14.24282 14.26699 14.29113 14.31526 14.33936 14.36344 14.38750 14.41154 14.43555 14.45955 14.48353 14.50748 14.53142 14.55533 14.57923 14.60310 14.62696 14.65079 14.67460 14.69839 14.72217 14.74592 14.76965 14.79336 14.81706 14.84073 14.86438 14.88801 14.91163 14.93522 14.95879 14.98235 15.00588 15.02940 15.05289 15.07637 15.09982 15.12326 15.14668 15.17008 15.19346 15.21682 15.24016 15.26348 15.28678 15.31007 15.33333 15.35658 15.37981 15.40302 15.42621 15.44938 15.47253 15.49566 15.51878 15.54188 15.56496 15.58802 15.61106 15.63408 15.65709 15.68007 15.70304 15.72599 15.74893 15.77184 15.79474 15.81761 15.84048 15.86332 15.88614 15.90895 15.93174 15.95451 15.97726 16.00000 16.02272 16.04542 16.06810 16.09077 16.11342 16.13605 16.15866 16.18126 16.20384 16.22640 16.24894 16.27147 16.29398 16.31647 16.33895 16.36141 16.38385 16.40628 16.42869 16.45108 16.47345 16.49581 16.51815 16.54048 16.56278 16.58507 16.60735 16.62961 16.65185 16.67407 16.69628 16.71847 16.74065 16.76281 16.78495 16.80708 16.82919 16.85128 16.87336 16.89542 16.91747 16.93950 16.96151 16.98351 17.00549 17.02746 17.04941 17.07134 17.09326 17.11517 17.13705 17.15892 17.18078 17.20262 17.22444 17.24625 17.26805 17.28982 17.31159 17.33333 17.35506 17.37678 17.39848 17.42017 17.44184 17.46349 17.48513 17.50676 17.52837 17.54996 17.57154 17.59310 17.61465 17.63619 17.65770 17.67921 17.70070 17.72217 17.74363 17.76508 17.78651 17.80792 17.82932 17.85071 17.87208 17.89344 17.91478 17.93611 17.95742 17.97872 18.00000 18.02127 18.04252 18.06376 18.08499 18.10620 18.12740 18.14858 18.16975 18.19091 18.21205 18.23317 18.25429 18.27539 18.29647 18.31754 18.33860 18.35964 18.38067 18.40168 18.42268 18.44367 18.46464 18.48560 18.50654 18.52748 18.54839 18.56930 18.59019 18.61106 18.63193 18.65277 18.67361 18.69443 18.71524 18.73604 18.75682 18.77759 18.79834 18.81908 18.83981 18.86052 18.88123 18.90191 18.92259 18.94325 18.96390 18.98453 19.00515 19.02576 19.04636 19.06694 19.08751 19.10807 19.12861 19.14914 19.16966 19.19016 19.21065 19.23113 19.25160 19.27205 19.29249 19.31292 19.33333 19.35374 19.37412 19.39450 19.41486 19.43522 19.45555 19.47588 19.49619 19.51649 19.53678 19.55706 19.57732 19.59757 19.61781 19.63803 19.65825 19.67845 19.69864 19.71881 19.73898 19.75913 19.77927 19.79940 19.81951 19.83961 19.85970 19.87978 19.89985 19.91990 19.93995 19.95998 19.97999
