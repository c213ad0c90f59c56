1 28 43 44 37 31 28 27 21 3 -23 -47 -56 -49 -35 -18 -10 -3 3 19 42 56 57 41 18 -2 -13 -18 -24 -33 -46 -52 -44 -20 6 28 37 34 32 34 40 37 23 -3 -31 -49 -49 -41 -28 -24 -20 -12 4 25 47 58 51 32 13 0 -4 -10 -24 -43 -56 -54 -39 -12 10 23 26 28 36 44 49 38 14 -13 -38 -43 -40 -35 -30 -32 -31 -14 10 37 53 54 40 25 15 8 5 -13 -33 -54 -59 -48 -24 -3 8 14 18 29 43 54 48 29 0 -23 -32 -34 -32 -33 -39 -42 -27 -4 25 47 49 41 31 25 23 17 2 -23 -47 -57 -51 -33 -15 -4 1 7 22 42 57 55 38 13 -7 -19 -25 -27 -36 -46 -49 -39 -13 16 36 43 37 32 33 37 30 11 -14 -39 -54 -49 -38 -22 -16 -12 -2 14 37 57 57 45 21 1 -8 -12 -19 -33 -47 -57 -46 -22 7 23 31 30 31 38 44 41 21 -7 -32 -46 -46 -35 -30 -25 -24 -14 8 35 55 56 43 26 11 3 0 -13 -30 -52 -61 -49 -26 0 15 21 24 30 42 49 47 26 -3 -26 -37 -39 -32 -34 -35 -34 -22 4 33 51 52 39 27 21 17 9 -7 -31 -51 -58 -47 -28 -7 3 8 17 30 46 56 49 29 2 -19 -28 -28 -31 -37 -45 -43 -24 4 31 42 46 37 30 29 29 19 -4 -32 -52 -55 -44 -27 -14 -8 -2 13 30 52 59 49 27 4 -12 -18 -23 -31 -43 -53 -46 -24 5 28 36 35 32 36 39 36 21 -8 -33 -49 -49 -38 -26 -23 -19 -9 11 37 56 57 43 23 6 -3 -6 -19 -35 -51 -56 -45 -20 7 22 27 25 33 42 49 41 17 -14 -36 -44 -40 -33 -32 -30 -27 -12 18 41 55 50 35 21 13 7 -1 -20 -41 -58 -57 -37 -12 4 12 17 25 39 52 52 36 8 -19 -32 -34 -32 -34 -41 -42 -28 -3 26 45 49 40 29 24 21 16 -2 -31 -52 -59 -46 -25 -12 -2 4 13 31 48 58 50 26 0 -18 -24 -27 -33 -42 -50 -45 -19 8 34 41 39 34 33 36 30 13 -16 -43 -55 -49 -34 -21 -13 -11 0 19 44 61 56 36 13 -5 -11 -16 -27 -41 -53 -53 -34 -7 19 31 33 33 36 43 42 26 -1 -29 -46 -45 -37 -29 -27 -25 -15 7 36 54 56 43 23 11 4 -1 -16 -39 -54 -58 -44 -17 6 17 21 26 37 49 52 39 8 -19 -36 -42 -34 -32 -36 -37 -28 -2 27 49 52 43 28 21 17 9 -9 -32 -54 -59 -46 -24 -7 4 10 17 35 51 57 43 18 -12 -26 -29 -30 -35 -42 -46 -37 -10 18 42 45 39 33 28 27 21 0 -29 -51 -58 -47 -29 -13 -9 -1 9 33 52 59 48 22 -3 -14 -18 -22 -35 -48 -53 -43 -15 13 33 37 34 31 37 39 29 5 -26 -47 -51 -42 -30 -21 -19 -14 5 30 54 60 47 24 5 -2 -6 -17 -34 -52 -56 -43 -17 10 26 26 26 37 46 47 34 6 -22 -41 -44 -37 -32 -31 -32 -19 3 32 52 54 42 26 16 9 4 -14 -37 -57 -59 -40 -15 3 13 17 25 38 52 53 35 5 -23 -32 -35 -33 -34 -40 -39 -23 6 34 50 48 37 28 23 20 8 -17 -44 -60 -55 -35 -16 -3 -1 9 26 44 58 51 31 3 -17 -23 -25 -30 -41 -50 -44 -20 12 36 41 39 33 33 35 28 8 -23 -47 -56 -47 -31 -21 -15 -9 5 30 53 59 49 24 1 -9 -14 -21 -36 -52 -56 -40 -12 17 29 33 31 34 42 42 28 2 -29 -45 -46 -38 -29 -27 -24 -13 11 44 59 54 36 18 6 3 -6 -24 -47 -59 -53 -31 -3 14 20 22 32 46 53 43 19 -11 -34 -39 -37 -32 -35 -40 -29 -5 25 48 55 43 29 19 15 9 -9 -37 -56 -58 -43 -19 -2 7 13 23 40 55 55 36 5 -17 -30 -30 -30 -37 -47 -42 -19 11 34 47 45 32 30 28 26 4 -23 -48 -61 -49 -29 -16 -8 -3 13 34 54 60 46 18 -4 -15 -19 -26 -38 -52 -54 -34 -4 24 36 36 34 35 39 36 19 -12 -39 -54 -46 -32 -23 -21 -15 -2 25 53 58 48 28 7 -2 -8 -15 -36 -54 -60 -42 -15 12 26 27 28 36 47 49 28 -2 -30 -44 -43 -34 -30 -33 -29 -11 18 47 56 51 32 17 11 5 -7 -30 -56 -62 -46 -22 1 11 16 20 37 53 56 38 6 -22 -34 -36 -31 -35 -43 -38 -21 12 39 49 46 32 27 23 19 0 -27 -53 -59 -47 -26 -9 1 4 16 39 56 56 40 11 -13 -22 -26 -29 -41 -49 -47 -25 7 34 43 40 33 31 36 27 7 -25 -50 -58 -46 -29 -18 -15 -4 13 39 57 58 39 14 -3 -10 -17 -27 -43 -58 -51 -27 3 27 32 32 34 40 45 34 6 -23 -45 -47 -41 -29 -26 -26 -16 12 40 58 55 35 17 7 3 -8 -25 -51 -61 -49 -26 3 18 21 25 37 48 53 37 7 -26 -41 -40 -34 -33 -37 -35 -15 14 44 54 48 32 23 19 14 -5 -33 -54 -60 -46 -22 -1 4 11 24 41 57 55 33 3 -20 -30 -31 -32 -42 -47 -38 -12 19 43 47 38 32 30 29 16 -11 -39 -56 -55 -37 -20 -9 -5 7 26 50 62 51 26 0 -14 -18 -23 -36 -53 -52 -37 -6 23 36 36 33 36 40 37 14 -16 -45 -53 -45 -31 -24 -22 -13 6 36 58 58 41 18 2 -4 -10 -24 -47 -59 -52 -25 2 22 28 29 34 44 47 34 4 -28 -43 -43 -36 -32 -32 -30 -12 18 48 56 48 32 18 13 4 -10 -35 -56 -60 -40 -14 4 16 18 29 44 55 50 24 -9 -30 -37 -35 -33 -41 -42 -28 0 34 50 49 36 27 25 20 5 -23 -47 -59 -50 -27 -11 -1 6 17 40 57 58 38 5 -16 -22 -26 -30 -42 -52 -42 -16 16 39 43 35 32 33 34 20 -10 -42 -55 -50 -35 -21 -16 -13 7 31 53 62 46 21 0 -9 -13 -25 -42 -58 -54 -28 4 25 33 32 32 41 47 32 4 -28 -48 -47 -36 -28 -27 -25 -7 21 51 62 50 26 12 4 -3 -18 -39 -59 -58 -36 -6 11 22 22 31 46 54 40 14 -19 -39 -41 -36 -33 -36 -37 -19 12 42 54 48 33 22 19 10 -7 -37 -59 -59 -40 -13 1 7 14 27 49 61 49 20 -9 -28 -30 -31 -36 -47 -45 -26 8 36 48 41 32 30 29 22 -2 -32 -55 -57 -40 -22 -10 -5 5 26 52 61 51 22 -1 -16 -19 -25 -38 -53 -53 -31 2 29 37 35 32 38 42 31 3 -31 -51 -53 -40 -27 -20 -18 -2 23 52 63 50 25 7 -3 -6 -22 -43 -58 -56 -30 0 20 29 29 33 47 51 35 4 -28 -44 -42 -33 -32 -35 -30 -6 26 53 58 44 26 15 10 0 -21 -46 -62 -53 -30 -5 9 15 24 37 52 56 37 4 -24 -35 -34 -33 -38 -42 -36 -7 28 49 50 38 27 25 23 5 -22 -50 -62 -49 -27 -6 1 5 22 44 58 56 31 1 -18 -25 -25 -35 -46 -51 -37 0 30 41 40 33 34 35 30 4 -28 -54 -56 -40 -24 -16 -14 -1 24 53 63 48 20 3 -9 -15 -23 -41 -55 -53 -28 6 26 33 30 34 42 44 28 -3 -35 -50 -45 -33 -27 -25 -20 3 33 58 59 37 20 6 2 -8 -30 -54 -62 -44 -19 8 19 22 29 44 53 48 20 -12 -37 -40 -35 -32 -37 -38 -18 11 44 55 46 33 21 17 9 -11 -41 -61 -58 -33 -10 4 7 16 36 54 59 39 8 -19 -30 -30 -32 -41 -46 -37 -10 28 46 45 36 30 31 26 7 -24 -51 -59 -43 -23 -10 -6 2 24 48 62 51 25 -2 -15 -19 -26 -39 -55 -52 -26 8 33 38 33 35 39 40 23 -7 -40 -55 -49 -30 -24 -22 -14 8 39 59 56 37 11 -2 -5 -15 -36 -57 -60 -40 -8 17 28 29 32 44 50 37 8 -25 -46 -44 -35 -33 -33 -29 -4 30 54 57 41 24 13 8 -3 -26 -53 -62 -48 -18 3 14 18 28 45 57 51 20 -14 -33 -37 -33 -36 -43 -39 -19 17 45 52 43 32 24 22 10 -18 -48 -61 -50 -25 -9 -3 6 20 43 62 55 29 -3 -19 -24 -28 -38 -49 -51 -29 6 35 45 38 34 35 33 22 -9 -43 -57 -50 -32 -18 -14 -7 12 41 63 56 34 7 -6 -12 -19 -37 -54 -57 -35 -1 26 33 32 34 42 46 31 -2 -35 -51 -46 -33 -28 -26 -18 6 37 58 56 36 15 5 1 -15 -36 -57 -60 -37 -7 16 20 23 34 48 54 36 2 -30 -40 -38 -33 -35 -39 -27 2 36 55 52 34 23 19 11 -9 -39 -61 -58 -37 -9 5 7 16 35 57 59 38 3 -20 -32 -30 -34 -45 -48 -34 1 34 49 44 34 31 29 22 -5 -39 -59 -53 -34 -16 -7 -2 14 38 61 57 35 7 -14 -18 -23 -36 -51 -53 -33 2 31 40 35 35 37 41 24 -8 -41 -53 -45 -31 -23 -23 -14 13 45 62 54 30 9 0 -6 -20 -42 -59 -55 -30 5 24 28 28 38 50 47 25 -13 -41 -46 -39 -32 -34 -32 -15 18 49 61 47 27 15 11 2 -22 -51 -64 -51 -23 2 13 16 28 46 56 49 18 -17 -33 -35 -32 -38 -43 -38 -11 25 51 48 36 25 23 20 1 -31 -57 -59 -41 -17 -4 2 12 32 57 61 42 6 -16 -25 -24 -32 -47 -52 -36 -2 32 43 39 32 33 36 25 -7 -40 -59 -51 -33 -18 -13 -9 14 46 62 57 31 4 -10 -14 -21 -43 -59 -54 -24 10 29 33 32 38 47 43 18 -21 -47 -51 -39 -29 -28 -25 -5 28 56 58 41 19 8 3 -7 -31 -55 -62 -43 -12 16 21 24 34 50 54 38 4 -30 -42 -39 -33 -38 -39 -24 9 43 56 49 30 21 18 9 -16 -48 -62 -53 -28 -5 7 9 25 47 61 52 21 -13 -29 -32 -30 -39 -49 -40 -11 24 48 46 35 29 30 25 -1 -34 -58 -56 -37 -16 -9 -3 12 40 61 60 33 3 -14 -20 -24 -37 -56 -53 -27 11 36 38 33 35 40 37 16 -20 -49 -53 -40 -27 -21 -19 -2 28 57 61 41 15 0 -5 -14 -35 -56 -61 -38 -5 20 29 26 34 47 50 28 -9 -39 -48 -39 -32 -33 -32 -14 18 50 60 43 25 13 10 -2 -28 -54 -64 -46 -15 5 14 19 31 52 57 38 2 -25 -35 -34 -33 -43 -44 -26 8 41 53 43 28 26 24 10 -19 -50 -63 -51 -22 -6 -1 9 28 52 65 44 12 -14 -24 -26 -32 -48 -53 -35 2 34 45 37 32 35 35 20 -14 -46 -61 -46 -26 -16 -14 -2 24 54 64 46 18 -3 -13 -17 -32 -53 -59 -40 -5 24 34 31 34 42 46 27 -10 -41 -52 -45 -32 -28 -26 -11 21 54 61 44 20 8 3 -7 -31 -56 -63 -42 -9 14 23 25 35 51 52 31 -8 -34 -42 -37 -32 -39 -37 -16 20 51 55 41 24 20 15 0 -33 -59 -61 -39 -12 5 9 18 39 55 56 31 -5 -27 -32 -30 -36 -49 -45 -17 22 46 46 36 29 31 23 -1 -36 -59 -54 -34 -15 -7 -2 16 44 62 55 28 -3 -17 -20 -27 -45 -57 -47 -15 21 42 36 35 36 42 30 -2 -39 -56 -48 -32 -24 -21 -10 16 48 64 49 22 2 -4 -10 -29 -51 -62 -43 -9 20 26 27 34 50 53 32 -8 -40 -47 -37 -32 -31 -30 -13 24 54 58 41 21 12 11 -8 -37 -59 -59 -36 -6 11 14 22 42 56 52 22 -15 -34 -35 -31 -37 -45 -35 -5 33 53 48 33 27 24 15 -11 -45 -63 -50 -26 -4 1 7 26 53 61 47 13 -14 -23 -25 -33 -50 -52 -33 5 38 47 37 33 38 33 14 -24 -53 -57 -39 -21 -16 -10 8 39 60 60 33 5 -10 -11 -23 -43 -61 -52 -19 16 32 33 32 41 46 36 0 -37 -51 -44 -31 -28 -27 -15 19 49 61 46 23 6 3 -9 -34 -57 -62 -39 -4 16 21 25 39 53 53 25 -14 -38 -40 -34 -37 -39 -33 -5 33 56 51 33 20 18 8 -16 -48 -65 -52 -23 -3 5 13 30 53 61 40 6 -22 -31 -30 -36 -48 -47 -23 17 45 48 39 28 30 26 1 -36 -61 -56 -33 -14 -8 -2 17 49 64 52 22 -5 -17 -19 -32 -49 -57 -39 -1 30 40 33 33 41 39 18 -18 -50 -54 -39 -24 -22 -18 4 39 60 58 33 8 -2 -7 -24 -47 -63 -50 -16 14 27 27 32 46 50 32 -5 -37 -48 -39 -30 -33 -31 -11 27 56 58 40 20 11 8 -9 -43 -64 -57 -28 1 13 17 29 49 57 45 8 -24 -37 -33 -34 -42 -44 -23 15 47 55 41 27 24 21 0 -34 -62 -57 -34 -10 0 4 21 48 64 50 16 -14 -24 -25 -33 -48 -54 -33 5 37 46 39 34 36 35 10 -28 -55 -56 -37 -19 -14 -7 14 45 64 55 22 0 -10 -16 -30 -51 -61 -39 -5 28 34 32 35 45 45 17 -22 -48 -51 -36 -29 -27 -21 8 43 61 54 29 10 2 -6 -26 -54 -64 -43 -9 13 21 23 38 53 50 23 -16 -41 -42 -35 -35 -40 -29 3 40 56 48 30 21 17 5 -25 -55 -63 -43 -14 4 8 17 41 60 55 25 -12 -31 -32 -32 -42 -50 -37 0 37 50 43 30 29 32 11 -25 -53 -61 -38 -18 -9 -5 14 44 64 55 25 -4 -17 -20 -31 -49 -58 -37 0 33 40 35 33 41 38 12 -27 -55 -51 -34 -23 -22 -14 12 48 63 51 22 2 -2 -12 -33 -56 -61 -38 0 24 27 30 41 51 44 11 -29 -48 -42 -33 -30 -34 -19 17 51 60 44 23 13 9 -9 -39 -63 -59 -29 0 13 16 27 48 61 42 6 -28 -36 -32 -35 -43 -44 -17 23 50 51 37 28 26 17 -11 -49 -65 -54 -25 -4 2 10 32 59 64 36 1 -20 -26 -28 -42 -54 -45 -11 29 45 40 33 35 38 20 -20 -52 -60 -40 -20 -16 -9 10 43 62 55 26 -1 -10 -14 -30 -53 -61 -39 0 30 34 31 38 48 42 11 -28 -52 -46 -31 -27 -28 -15 19 51 64 44 18 6 2 -13 -39 -64 -58 -28 8 21 21 31 47 55 37 -4 -35 -43 -34 -34 -41 -36 -8 33 59 53 33 19 16 6 -20 -53 -65 -46 -14 3 8 16 38 62 55 23 -13 -29 -28 -32 -43 -51 -33 8 40 48 38 31 31 25 1 -38 -62 -55 -31 -12 -7 1 25 54 66 44 6 -14 -18 -24 -41 -58 -48 -15 23 40 37 32 40 40 24 -17 -49 -56 -41 -26 -21 -17 9 43 62 54 24 2 -3 -13 -32 -57 -60 -35 3 25 28 29 41 53 43 3 -33 -49 -39 -30 -33 -31 -10 27 59 56 35 18 12 5 -20 -52 -66 -47 -14 11 16 21 38 57 55 22 -15 -35 -36 -32 -40 -45 -28 12 46 55 41 26 24 22 -2 -41 -62 -53 -26 -5 0 9 30 58 61 35 -1 -23 -25 -28 -42 -55 -42 -6 33 46 41 31 36 35 13 -29 -57 -57 -35 -16 -13 -5 20 53 65 45 15 -8 -12 -19 -41 -61 -54 -19 20 34 32 34 45 48 25 -17 -49 -51 -37 -28 -30 -21 10 48 64 48 23 6 2 -10 -37 -61 -58 -29 7 20 21 31 50 55 35 -6 -37 -41 -34 -34 -40 -34 -1 39 59 49 28 20 16 3 -33 -62 -61 -33 -5 6 11 27 50 60 43 3 -24 -30 -28 -37 -49 -43 -10 31 50 44 31 29 30 11 -27 -57 -61 -36 -15 -8 0 21 53 67 46 9 -13 -19 -23 -41 -57 -50 -18 25 40 35 32 41 45 17 -22 -51 -54 -36 -24 -22 -13 15 51 63 47 19 1 -5 -15 -42 -63 -55 -19 14 28 28 33 48 50 23 -18 -45 -45 -34 -32 -34 -22 14 50 61 43 21 13 9 -10 -44 -66 -55 -22 6 15 20 36 56 55 26 -13 -37 -33 -32 -41 -45 -27 13 46 54 40 25 26 20 -9 -48 -65 -49 -21 -4 1 12 39 61 58 26 -11 -25 -25 -32 -50 -53 -29 13 42 44 34 33 38 23 -11 -51 -60 -42 -25 -14 -12 9 44 67 53 21 -4 -12 -16 -36 -58 -58 -25 14 34 33 32 42 48 25 -14 -48 -52 -36 -28 -28 -20 13 50 63 46 18 7 1 -14 -44 -64 -55 -20 11 22 25 34 55 53 23 -20 -41 -39 -35 -38 -38 -22 19 51 56 38 21 20 11 -16 -52 -65 -47 -15 6 10 20 43 62 51 14 -20 -30 -30 -36 -50 -45 -16 27 49 45 32 29 31 14 -24 -58 -56 -37 -15 -9 -1 23 54 65 42 6 -16 -19 -27 -45 -59 -45 -4 29 40 35 33 42 36 3 -34 -56 -46 -29 -24 -20 -3 34 63 60 30 5 -3 -8 -31 -55 -61 -34 4 27 28 29 45 53 34 -8 -42 -47 -35 -31 -35 -25 8 48 62 44 23 12 7 -10 -45 -66 -53 -21 5 16 19 37 56 53 20 -20 -37 -35 -33 -43 -44 -20 24 53 49 34 25 25 13 -24 -57 -62 -41 -10 0 4 24 55 64 44 6 -22 -25 -29 -42 -56 -41 -3 36 47 39 32 37 31 0 -41 -61 -49 -26 -15 -12 3 41 66 58 25 -2 -11 -18 -34 -57 -57 -25 15 33 34 32 43 48 22 -20 -49 -50 -37 -27 -27 -16 23 56 62 40 15 5 -1 -22 -54 -63 -45 -6 17 22 27 45 57 42 3 -35 -43 -36 -33 -40 -32 0 43 60 46 26 17 16 -6 -41 -66 -55 -20 4 8 14 38 61 56 21 -16 -31 -30 -33 -46 -47 -18 27 50 45 32 31 32 12 -28 -60 -59 -33 -12 -8 2 28 60 60 35 0 -17 -19 -31 -51 -59 -33 9 38 38 32 36 43 25 -13 -48 -56 -39 -24 -21 -13 16 53 65 44 12 -1 -4 -23 -50 -65 -46 -7 25 29 29 42 52 42 0 -37 -49 -37 -30 -35 -27 4 46 61 47 25 13 7 -10 -45 -66 -53 -16 8 17 20 40 59 50 13 -24 -37 -33 -35 -43 -39 -8 34 55 46 30 26 23 1 -39 -64 -57 -26 -5 2 11 38 63 57 20 -13 -25 -25 -36 -53 -50 -19 25 45 40 32 37 33 10 -33 -61 -53 -30 -17 -14 0 36 65 61 27 -1 -11 -15 -34 -58 -58 -26 15 37 33 32 44 47 21 -24 -53 -49 -33 -27 -28 -9 33 60 59 31 9 5 -7 -32 -61 -62 -29 7 24 23 33 51 55 25 -16 -44 -41 -34 -39 -38 -16 26 57 53 32 21 19 3 -30 -61 -61 -31 -3 6 11 34 60 57 27 -14 -32 -30 -32 -46 -48 -19 24 51 47 31 31 30 11 -30 -62 -56 -31 -12 -7 5 35 63 58 27 -5 -21 -21 -35 -55 -55 -20 21 40 34 31 41 42 12 -31 -57 -48 -29 -22 -21 0 37 64 57 26 3 -6 -12 -38 -61 -56 -19 18 30 27 38 51 46 11 -32 -48 -40 -33 -34 -31 -2 40 62 50 24 12 9 -10 -44 -65 -53 -14 8 14 23 43 60 49 8 -30 -36 -32 -36 -46 -37 1 42 54 42 27 25 17 -12 -51 -65 -45 -16 -2 4 21 52 66 43 3 -22 -24 -28 -45 -54 -35 8 40 45 36 34 39 25 -17 -56 -58 -37 -20 -14 -6 27 60 63 34 4 -11 -14 -31 -57 -60 -29 11 33 32 33 45 46 18 -26 -53 -49 -30 -28 -27 -6 36 63 55 28 9 5 -10 -40 -66 -57 -20 13 22 23 39 57 48 8 -31 -44 -36 -34 -40 -32 2 44 59 44 24 20 12 -16 -53 -66 -44 -12 6 9 24 50 63 39 -2 -29 -30 -31 -43 -52 -25 17 47 49 33 29 33 11 -28 -59 -60 -31 -12 -7 5 34 64 61 25 -8 -17 -20 -35 -55 -53 -15 27 40 34 32 42 38 4 -38 -58 -44 -26 -22 -17 12 51 66 44 14 -1 -4 -22 -52 -64 -42 -1 25 30 32 46 54 30 -16 -45 -45 -34 -31 -37 -15 29 61 59 31 14 11 -3 -37 -65 -59 -22 6 15 20 39 61 51 12 -26 -38 -31 -36 -46 -38 3 45 55 38 26 25 19 -18 -54 -64 -42 -11 -2 5 27 56 63 33 -6 -24 -24 -33 -50 -55 -22 21 48 39 31 38 36 6 -36 -58 -49 -27 -16 -11 8 45 69 48 13 -10 -13 -23 -47 -64 -42 0 33 33 31 39 47 29 -15 -52 -50 -34 -27 -28 -10 31 60 56 31 9 1 -9 -38 -66 -56 -20 13 24 24 40 58 45 4 -35 -43 -35 -34 -40 -28 11 49 58 38 20 17 8 -26 -60 -62 -32 -3 8 13 34 60 60 21 -18 -32 -30 -36 -50 -45 -5 38 51 41 28 32 24 -10 -52 -65 -41 -18 -7 -1 25 59 65 35 -2 -18 -20 -33 -55 -56 -23 23 41 34 33 41 39 6 -41 -58 -45 -26 -21 -16 12 53 67 45 9 -4 -8 -27 -55 -63 -35 7 27 28 33 49 49 18 -29 -50 -41 -32 -33 -32 2 43 62 47 22 11 6 -18 -52 -67 -43 -5 13 17 29 52 59 31 -17 -37 -33 -33 -45 -43 -12 33 57 45 29 26 20 -6 -48 -66 -47 -14 -1 2 23 55 66 39 -2 -25 -24 -33 -51 -53 -22 24 47 41 32 36 36 2 -42 -61 -46 -24 -16 -10 17 52 67 43 5 -10 -14 -30 -54 -60 -27 16 36 32 34 47 45 11 -36 -54 -42 -28 -28 -23 10 53 65 43 13 5 -1 -26 -58 -64 -32 6 20 23 37 53 51 15 -29 -45 -36 -31 -40 -33 5 48 60 40 21 18 11 -23 -59 -63 -34 -3 7 11 34 61 56 16 -21 -32 -30 -36 -50 -41 3 43 50 37 30 30 17 -21 -58 -59 -32 -12 -8 4 38 66 55 17 -11 -20 -23 -44 -61 -45 1 36 39 32 37 44 23 -22 -56 -52 -31 -22 -20 -2 41 67 53 18 0 -5 -19 -49 -63 -44 0 26 29 31 48 53 25 -22 -48 -42 -32 -31 -31 -4 43 63 45 21 12 6 -18 -57 -65 -40 -3 14 15 33 57 58 19 -22 -39 -32 -34 -47 -39 0 46 57 38 25 23 15 -22 -61 -61 -33 -7 0 9 39 65 55 16 -18 -25 -26 -41 -56 -38 7 42 43 32 37 36 16 -29 -61 -54 -27 -17 -13 8 45 68 49 12 -8 -13 -25 -54 -62 -34 12 33 34 32 48 44 10 -35 -52 -42 -29 -29 -23 11 57 62 38 12 4 -4 -32 -61 -58 -23 11 21 23 41 58 45 1 -37 -43 -33 -35 -41 -23 24 56 54 30 18 19 -3 -42 -68 -51 -14 4 9 24 51 64 36 -9 -32 -30 -33 -48 -48 -13 34 53 41 29 31 24 -14 -55 -63 -38 -13 -8 0 33 64 59 23 -12 -20 -22 -41 -59 -44 0 37 40 32 38 45 22 -27 -57 -51 -28 -21 -20 5 47 67 47 13 -3 -6 -29 -59 -64 -31 11 29 27 34 52 46 6 -37 -49 -36 -30 -36 -24 19 57 59 32 14 12 -5 -40 -66 -54 -15 9 15 25 47 62 36 -10 -37 -35 -32 -43 -43 -11 37 57 42 26 26 17 -15 -58 -64 -36 -8 1 8 36 63 55 17 -19 -24 -26 -44 -58 -37 11 43 45 32 35 37 10 -35 -62 -49 -23 -15 -10 16 56 65 37 2 -10 -16 -34 -61 -56 -17 23 36 30 37 50 34 -11 -49 -52 -31 -26 -28 -9 38 64 53 21 4 1 -21 -54 -65 -36 4 20 22 34 55 50 13 -31 -44 -36 -33 -42 -26 17 54 55 33 19 19 -1 -39 -67 -53 -16 3 9 22 52 64 32 -11 -33 -28 -32 -49 -47 -7 37 50 39 29 31 20 -20 -59 -59 -33 -10 -6 8 43 67 51 9 -18 -19 -26 -49 -60 -27 18 41 35 32 43 39 -2 -47 -58 -39 -21 -20 -8 29 64 57 25 1 -4 -17 -48 -66 -42 0 27 29 30 47 51 17 -31 -48 -40 -30 -35 -26 13 56 61 33 14 10 -3 -40 -64 -54 -15 13 15 25 52 61 32 -14 -39 -34 -34 -47 -39 -1 44 56 38 26 25 12 -27 -63 -59 -27 -4 0 14 47 66 44 0 -23 -24 -33 -50 -52 -17 30 46 39 31 40 27 -14 -55 -58 -32 -17 -13 2 40 68 52 13 -9 -11 -26 -55 -62 -28 17 34 31 34 50 39 -1 -44 -53 -35 -27 -29 -11 32 66 54 24 6 1 -17 -54 -67 -37 5 23 22 34 56 51 8 -34 -42 -34 -34 -40 -20 24 57 52 29 18 17 -9 -51 -67 -43 -9 7 12 34 60 57 19 -23 -33 -28 -41 -53 -30 15 51 45 31 31 31 -1 -46 -64 -42 -17 -7 -1 27 61 61 24 -10 -20 -22 -44 -59 -39 7 40 37 32 40 42 8 -41 -59 -41 -25 -21 -14 24 63 60 27 1 -5 -17 -48 -67 -43 3 28 27 33 50 51 12 -34 -51 -35 -30 -37 -22 22 59 56 28 12 9 -10 -50 -67 -42 -3 15 15 32 57 55 15 -29 -38 -34 -36 -49 -26 21 55 48 30 24 22 -8 -52 -65 -40 -10 0 7 31 63 55 16 -21 -26 -27 -44 -56 -28 18 48 40 31 36 33 -6 -50 -60 -37 -17 -16 -1 35 66 54 16 -9 -11 -25 -53 -62 -27 17 36 31 37 50 37 -6 -49 -51 -33 -26 -28 -5 42 66 48 16 5 1 -24 -60 -61 -26 13 23 24 43 59 38 -10 -42 -41 -32 -36 -39 -3 43 63 41 21 18 7 -32 -65 -59 -21 5 7 22 50 64 35 -12 -31 -28 -34 -49 -43 2 45 48 34 28 31 9 -38 -64 -49 -20 -8 -4 25 61 64 27 -9 -20 -21 -42 -62 -40 8 39 37 32 42 38 2 -43 -58 -40 -22 -22 -9 35 65 57 21 -1 -5 -22 -55 -65 -31 14 28 29 38 54 42 -7 -45 -47 -33 -31 -34 -7 41 65 44 17 12 4 -29 -64 -61 -22 9 16 23 48 64 35 -15 -38 -34 -34 -45 -39 5 48 55 35 24 25 6 -41 -67 -48 -14 -1 3 30 60 62 20 -18 -27 -26 -44 -58 -33 17 48 41 33 38 33 -9 -54 -61 -36 -18 -16 0 39 69 49 11 -10 -12 -32 -57 -57 -17 25 35 32 40 51 28 -23 -53 -47 -28 -28 -24 11 57 63 33 9 3 -8 -43 -66 -47 -4 21 21 29 55 53 12 -32 -42 -34 -33 -41 -21 29 60 49 25 18 13 -17 -58 -64 -30 1 8 17 45 65 43 -5 -31 -31 -34 -51 -46 -4 42 52 36 29 32 11 -38 -66 -49 -17 -9 -3 24 61 61 21 -13 -19 -24 -47 -59 -33 17 42 37 33 41 34 -10 -52 -54 -34 -22 -21 2 47 67 45 10 -5 -11 -33 -65 -55 -12 24 28 29 46 54 20 -29 -52 -39 -30 -36 -23 22 60 56 27 12 8 -15 -56 -66 -35 1 14 20 41 61 44 -5 -36 -35 -32 -44 -43 -3 44 55 36 25 27 8 -38 -68 -49 -15 -1 5 29 60 61 21 -18 -26 -24 -46 -58 -30 22 46 38 31 37 29 -16 -58 -57 -30 -14 -12 7 53 68 39 0 -9 -16 -39 -64 -50 -3 32 33 32 47 48 9 -41 -53 -37 -28 -28 -11 37 68 50 19 6 0 -25 -62 -62 -20 15 21 25 46 61 26 -20 -45 -36 -32 -43 -28 15 58 53 27 18 15 -10 -53 -68 -35 -2 7 15 43 65 44 -1 -30 -31 -33 -49 -45 -4 43 53 36 29 33 7 -40 -64 -45 -15 -7 0 32 64 57 16 -15 -19 -28 -53 -58 -22 27 42 35 36 44 25 -25 -58 -48 -26 -20 -15 20 59 63 29 0 -5 -18 -51 -65 -36 10 31 27 37 54 39 -10 -47 -47 -30 -34 -32 5 52 62 36 13 9 -4 -44 -68 -46 -3 17 15 34 60 53 7 -34 -35 -31 -42 -46 -9 38 57 38 23 26 7 -37 -68 -50 -17 -1 4 30 62 59 17 -18 -26 -27 -47 -56 -20 30 48 35 33 39 23 -29 -62 -52 -23 -15 -10 22 60 62 25 -5 -14 -20 -51 -63 -30 17 37 30 36 51 32 -17 -54 -46 -30 -29 -24 15 58 61 32 6 3 -13 -51 -67 -38 5 24 22 38 60 42 -7 -43 -39 -30 -39 -37 4 52 58 34 18 17 -5 -50 -68 -42 -4 10 11 41 64 49 -2 -30 -31 -34 -48 -45 0 44 50 33 30 31 3 -45 -66 -40 -14 -7 2 38 67 51 7 -16 -17 -32 -55 -51 -6 36 39 33 40 43 8 -42 -59 -39 -21 -23 -5 40 68 50 11 -4 -7 -34 -64 -54 -10 24 27 30 49 51 12 -36 -49 -34 -31 -33 -12 39 63 45 18 11 1 -32 -66 -56 -12 13 16 31 56 56 12 -31 -38 -33 -40 -48 -14 38 56 39 23 25 9 -35 -68 -52 -15 -2 5 31 64 58 11 -21 -24 -29 -52 -54 -15 35 48 35 32 37 11 -39 -61 -44 -20 -16 -4 33 67 55 12 -11 -13 -30 -59 -56 -11 30 34 29 43 48 13 -39 -56 -35 -27 -27 -9 38 66 46 15 3 -4 -36 -66 -53 -9 19 20 32 55 53 7 -38 -43 -32 -39 -39 -7 43 60 37 21 18 1 -42 -68 -48 -8 8 11 35 65 53 3 -31 -30 -31 -48 -46 0 46 50 32 30 31 -1 -50 -65 -38 -12 -8 5 44 68 42 0 -17 -19 -35 -60 -45 4 39 37 32 42 36 -7 -53 -55 -31 -22 -19 10 54 66 34 2 -4 -16 -48 -65 -34 12 28 27 38 54 36 -18 -51 -42 -31 -36 -27 18 60 54 25 11 8 -20 -61 -64 -26 11 16 25 50 61 25 -24 -39 -31 -38 -49 -20 31 58 43 27 26 13 -32 -67 -54 -18 -1 2 29 62 57 15 -22 -24 -30 -51 -51 -10 37 47 33 34 37 7 -44 -63 -37 -17 -15 2 44 69 45 6 -12 -15 -39 -63 -46 4 33 32 33 49 41 -8 -49 -49 -32 -27 -24 10 57 61 30 7 2 -15 -53 -63 -29 12 21 23 45 60 28 -23 -44 -33 -35 -43 -23 27 59 47 23 19 8 -29 -67 -55 -15 5 10 28 62 59 10 -30 -32 -28 -47 -48 -5 43 50 35 31 32 2 -48 -66 -37 -12 -7 7 47 66 39 -2 -18 -21 -41 -63 -37 14 43 34 33 45 30 -19 -59 -50 -27 -21 -14 22 63 59 21 -3 -5 -25 -59 -60 -18 24 29 27 47 53 14 -37 -48 -34 -30 -34 -6 44 64 40 13 11 -5 -44 -67 -43 0 14 16 40 62 41 -11 -38 -34 -34 -49 -33 17 56 47 26 24 20 -21 -63 -57 -22 -1 1 24 61 61 19 -19 -25 -27 -47 -53 -13 37 47 30 32 38 7 -45 -64 -37 -17 -14 3 47 69 40 0 -11 -16 -43 -62 -36 12 37 32 36 50 31 -21 -55 -44 -27 -30 -19 27 65 53 18 4 -1 -32 -63 -55 -11 20 21 29 54 51 5 -39 -40 -29 -39 -37 3 51 57 30 19 18 -9 -57 -65 -32 1 9 19 52 63 27 -20 -33 -29 -42 -51 -20 34 52 39 28 33 11 -40 -65 -43 -15 -8 5 41 69 45 -1 -17 -22 -40 -62 -41 11 41 35 33 44 30 -21 -57 -50 -24 -22 -13 25 64 54 15 -3 -6 -30 -63 -55 -8 25 27 32 52 45 1 -44 -44 -32 -35 -31 8 57 59 28 12 10 -16 -59 -64 -23 11 15 24 51 58 16 -31 -38 -29 -42 -46 -11 42 57 36 24 25 1 -49 -67 -37 -4 1 13 49 66 32 -11 -25 -24 -42 -57 -26 27 47 34 32 39 14 -37 -64 -41 -19 -15 0 42 70 43 4 -11 -15 -40 -65 -41 11 37 30 36 48 29 -22 -57 -44 -29 -30 -16 32 67 48 14 4 -4 -36 -68 -49 0 23 22 35 58 41 -11 -44 -37 -32 -39 -31 21 58 50 24 19 9 -27 -67 -55 -11 5 9 34 64 51 3 -31 -30 -33 -53 -41 9 50 43 30 30 25 -19 -63 -56 -22 -8 -3 29 65 58 12 -16 -16 -32 -58 -51 -1 39 36 32 42 37 -10 -54 -52 -28 -20 -18 19 63 60 20 -3 -5 -27 -62 -58 -8 27 26 31 50 48 -1 -46 -47 -30 -33 -31 14 59 56 26 12 9 -24 -63 -59 -16 14 16 31 58 53 6 -35 -37 -32 -48 -38 7 52 50 28 25 21 -19 -63 -59 -21 -1 2 26 63 56 11 -23 -25 -29 -55 -47 3 42 41 31 38 30 -15 -59 -53 -25 -15 -12 27 65 59 13 -9 -10 -31 -62 -52 -1 33 33 32 49 38 -12 -53 -47 -28 -29 -21 23 64 54 19 4 -1 -30 -66 -51 -4 21 21 35 58 43 -10 -46 -40 -32 -41 -28 25 60 49 21 18 6 -34 -67 -47 -8 6 13 38 66 45 -10 -31 -27 -36 -51 -30 24 54 39 26 32 14 -35 -67 -45 -12 -7 4 44 68 40 -4 -20 -21 -44 -62 -29 23 43 32 36 45 13 -40 -59 -36 -23 -22 0 48 68 35 2 -5 -17 -51 -65 -25 18 27 28 47 53 13 -38 -49 -32 -34 -33 4 54 61 30 12 9 -17 -59 -62 -18 13 14 27 56 55 7 -35 -36 -33 -46 -40 8 52 50 29 25 21 -23 -63 -57 -17 0 4 33 65 53 2 -26 -23 -36 -60 -38 13 49 38 30 39 22 -31 -64 -44 -18 -15 -2 40 68 41 2 -11 -16 -44 -64 -33 19 35 30 38 49 17 -38 -54 -34 -26 -28 3 53 65 35 7 3 -17 -58 -65 -22 16 23 27 53 54 9 -39 -41 -29 -39 -37 10 55 54 27 19 13 -25 -64 -57 -15 6 9 33 65 50 -4 -33 -29 -35 -53 -33 21 53 40 27 33 13 -40 -68 -41 -12 -8 6 47 68 37 -7 -19 -21 -46 -61 -23 30 40 31 37 43 4 -48 -56 -31 -22 -19 13 62 62 23 -1 -5 -26 -61 -55 -7 26 27 32 52 41 -10 -50 -40 -29 -35 -22 30 63 45 18 11 0 -40 -69 -41 1 16 19 45 63 29 -23 -39 -31 -39 -47 -11 43 56 33 24 24 -8 -56 -61 -26 -2 1 24 61 56 10 -24 -25 -33 -53 -44 10 45 41 30 39 26 -26 -63 -47 -17 -16 -4 42 67 42 1 -10 -17 -46 -64 -29 25 34 29 41 48 10 -42 -54 -32 -25 -26 11 59 60 24 4 1 -24 -62 -55 -8 23 20 35 58 44 -13 -44 -37 -32 -43 -23 31 62 42 20 19 0 -45 -66 -37 1 7 17 52 63 22 -24 -32 -30 -46 -49 -3 47 49 30 32 25 -19 -62 -55 -19 -9 -2 33 67 49 0 -17 -17 -40 -60 -35 22 42 32 35 44 11 -42 -57 -34 -20 -20 9 58 63 26 -1 -3 -25 -59 -58 -8 27 27 34 54 39 -14 -51 -41 -30 -38 -19 33 64 42 14 11 -5 -47 -68 -33 7 13 22 51 58 17 -30 -38 -28 -45 -41 4 51 51 28 26 17 -27 -66 -50 -14 0 6 39 66 41 -7 -27 -23 -44 -56 -22 33 47 32 33 39 0 -53 -59 -29 -15 -11 21 63 59 12 -10 -13 -33 -62 -47 8 39 32 37 50 24 -31 -56 -37 -26 -29 -1 50 62 34 8 3 -19 -60 -61 -16 21 20 32 56 45 -8 -45 -37 -32 -42 -24 30 61 43 20 19 1 -47 -68 -34 -1 6 18 54 63 12 -28 -30 -30 -50 -42 8 49 44 29 31 21 -30 -64 -46 -13 -8 5 46 69 34 -12 -18 -23 -49 -60 -14 35 39 29 41 37 -11 -56 -50 -25 -20 -14 33 68 48 8 -6 -10 -45 -65 -31 17 29 26 45 52 10 -42 -49 -31 -33 -30 13 61 53 22 10 4 -35 -69 -46 0 16 16 45 62 27 -24 -39 -31 -40 -45 -3 49 54 29 25 22 -22 -63 -55 -15 1 3 37 67 42 -6 -26 -24 -43 -59 -21 34 47 32 35 37 -6 -56 -57 -26 -14 -12 29 66 53 7 -13 -14 -40 -62 -34 19 34 30 40 48 10 -44 -54 -31 -27 -25 16 62 57 16 4 -3 -35 -66 -46 5 22 19 43 60 23 -31 -45 -30 -37 -38 3 54 54 27 19 12 -28 -67 -52 -8 6 12 42 65 34 -18 -31 -27 -44 -51 -9 44 50 31 29 27 -18 -64 -53 -19 -9 0 38 69 43 -4 -16 -21 -46 -59 -20 32 39 30 41 39 -8 -55 -50 -25 -22 -14 33 66 46 7 -5 -10 -47 -66 -29 19 29 27 46 49 1 -45 -44 -29 -37 -24 27 65 45 17 13 -4 -46 -67 -33 8 15 24 54 56 9 -34 -34 -31 -46 -34 19 57 41 24 26 7 -44 -68 -37 -3 0 19 58 63 14 -21 -22 -32 -56 -42 13 48 38 31 38 15 -42 -63 -35 -15 -15 12 59 62 20 -10 -11 -30 -63 -48 6 35 30 37 51 20 -38 -54 -35 -26 -27 8 58 60 22 4 1 -33 -66 -47 1 22 22 42 59 23 -30 -44 -33 -36 -39 7 55 53 24 19 12 -31 -68 -46 -6 7 14 48 62 25 -23 -32 -30 -47 -43 3 49 46 28 33 20 -30 -66 -43 -12 -7 9 52 67 23 -13 -17 -27 -57 -48 3 42 35 33 46 24 -34 -61 -37 -20 -19 6 56 62 23 -3 -4 -31 -64 -49 3 28 25 38 55 24 -33 -49 -33 -34 -35 7 59 55 21 12 5 -33 -69 -45 1 15 20 48 61 20 -32 -37 -29 -43 -40 12 56 47 23 26 10 -39 -65 -38 -4 1 15 56 62 16 -22 -24 -32 -55 -41 17 47 37 30 38 10 -45 -63 -32 -15 -15 20 63 56 12 -10 -14 -39 -64 -37 17 36 27 41 49 4 -48 -51 -27 -29 -20 27 65 46 11 3 -7 -48 -70 -28 17 22 27 53 49 -1 -43 -38 -30 -42 -22 33 63 37 19 17 -9 -58 -61 -20 8 6 31 66 47 -9 -34 -26 -38 -52 -17 39 51 29 30 28 -16 -63 -52 -17 -7 4 42 69 37 -11 -18 -23 -54 -55 -5 39 35 32 44 29 -27 -59 -38 -20 -24 5 54 63 24 -2 -5 -30 -65 -50 4 30 26 39 56 19 -39 -48 -30 -32 -31 14 61 51 19 10 1 -43 -69 -35 8 16 23 55 56 4 -36 -33 -32 -48 -29 29 56 35 23 24 -4 -54 -62 -23 0 2 30 67 47 -6 -25 -24 -43 -56 -15 37 43 31 34 30 -19 -62 -49 -18 -15 -3 48 68 30 -6 -10 -25 -59 -53 2 35 30 34 49 24 -36 -54 -33 -26 -26 10 60 57 19 2 -3 -38 -70 -38 9 20 24 50 55 6 -39 -39 -29 -42 -27 32 62 40 18 17 -9 -57 -63 -19 8 9 34 64 45 -12 -32 -26 -41 -51 -12 43 49 30 30 25 -24 -68 -46 -13 -8 7 52 66 25 -14 -18 -30 -59 -46 9 43 32 34 46 12 -45 -55 -28 -20 -18 23 65 51 9 -4 -10 -45 -66 -25 20 28 29 51 43 -10 -51 -38 -28 -35 -14 46 61 30 10 9 -21 -64 -54 -7 16 17 44 63 28 -26 -37 -29 -43 -40 11 57 45 24 26 6 -44 -65 -32 0 2 23 61 54 3 -24 -22 -38 -55 -24 35 47 30 37 34 -15 -61 -48 -20 -13 -2 47 69 32 -6 -10 -25 -59 -51 4 37 30 37 51 19 -39 -54 -29 -27 -25 18 64 49 12 3 -4 -48 -68 -25 17 20 26 56 48 -9 -45 -34 -32 -41 -13 48 57 30 18 17 -25 -68 -50 -6 7 16 48 64 20 -26 -28 -29 -50 -39 18 52 39 27 33 2 -52 -60 -24 -6 -4 29 68 46 -3 -20 -21 -49 -59 -12 36 35 31 45 27 -30 -58 -36 -20 -21 9 61 60 18 -4 -7 -38 -66 -37 17 29 28 48 49 -1 -48 -43 -28 -35 -16 42 63 34 12 9 -20 -62 -56 -7 15 16 40 62 26 -29 -38 -28 -45 -39 14 55 40 23 25 4 -52 -64 -24 -2 1 31 65 46 -6 -27 -24 -46 -55 -9 41 42 28 38 25 -33 -62 -37 -16 -14 12 60 59 13 -13 -12 -39 -64 -31 23 35 28 43 45 -10 -53 -44 -25 -31 -8 46 64 28 5 2 -28 -66 -49 3 23 22 45 56 12 -37 -41 -30 -41 -29 29 62 39 18 18 -10 -58 -59 -15 7 10 38 65 34 -18 -33 -28 -48 -45 9 51 41 27 32 11 -47 -64 -27 -6 -5 29 67 49 -1 -19 -20 -48 -59 -10 37 35 31 47 26 -32 -59 -34 -21 -21 13 63 56 14 -4 -10 -43 -64 -27 19 28 30 51 45 -16 -51 -37 -29 -35 -5 51 60 24 9 6 -35 -69 -40 6 14 20 54 55 2 -37 -32 -33 -47 -20 40 56 29 23 22 -19 -67 -48 -9 0 12 52 65 18 -22 -23 -33 -56 -37 25 47 32 33 36 -9 -58 -51 -20 -15 -1 48 67 29 -6 -11 -28 -61 -47 10 36 28 40 49 4 -49 -48 -27 -27 -15 38 66 35 5 4 -20 -65 -54 -1 22 23 44 58 18 -37 -41 -28 -41 -27 28 62 40 17 18 -10 -60 -57 -11 7 11 42 65 26 -23 -29 -31 -49 -42 17 53 39 27 32 0 -54 -57 -21 -8 -1 39 67 35 -9 -17 -24 -56 -49 8 42 34 33 45 8 -50 -55 -25 -22 -15 36 67 39 1 -3 -20 -59 -54 -2 29 24 40 54 16 -39 -46 -29 -34 -24 30 66 40 12 12 -13 -60 -58 -9 16 16 41 62 25 -31 -36 -28 -44 -35 23 59 37 23 26 -7 -60 -57 -17 0 7 42 68 29 -20 -21 -27 -54 -41 19 46 32 34 37 -2 -56 -51 -21 -15 -3 46 66 30 -7 -10 -28 -61 -45 13 36 30 41 47 1 -50 -46 -26 -31 -11 44 65 30 5 3 -27 -66 -46 7 23 21 49 53 3 -43 -37 -31 -40 -16 42 58 29 16 14 -27 -67 -43 -1 9 19 56 58 5 -31 -27 -37 -54 -18 41 48 30 31 23 -30 -65 -40 -9 -7 15 63 57 6 -18 -18 -43 -61 -19 35 39 29 44 28 -31 -60 -36 -21 -22 16 64 52 9 -2 -11 -49 -66 -17 24 28 32 53 27 -29 -48 -30 -32 -30 19 63 45 13 12 -9 -56 -61 -16 15 14 40 62 28 -29 -37 -29 -46 -34 23 58 39 23 25 -10 -61 -55 -13 -1 7 45 65 22 -22 -23 -33 -57 -34 25 46 32 34 34 -14 -60 -45 -17 -15 4 56 63 16 -10 -12 -37 -63 -29 26 33 27 46 39 -21 -55 -37 -24 -28 8 59 52 14 5 -4 -46 -66 -23 19 20 32 57 36 -25 -44 -32 -39 -35 14 60 44 16 20 -5 -57 -62 -15 6 10 42 66 27 -24 -29 -28 -49 -36 23 51 34 26 30 -13 -60 -52 -14 -8 7 49 63 17 -16 -16 -35 -60 -29 29 42 28 43 36 -22 -58 -37 -20 -21 11 61 56 11 -4 -11 -48 -64 -17 26 25 34 53 30 -32 -49 -28 -32 -29 23 65 41 13 10 -13 -61 -57 -8 14 15 45 61 17 -33 -33 -30 -46 -27 34 56 32 22 22 -25 -66 -44 -6 -2 16 58 57 3 -24 -23 -41 -57 -13 40 42 30 38 19 -40 -61 -32 -12 -12 26 69 44 0 -12 -21 -54 -54 3 35 28 37 49 8 -46 -49 -26 -29 -16 44 65 28 5 3 -29 -67 -41 8 23 23 52 49 -9 -44 -32 -33 -40 1 54 50 20 18 3 -49 -66 -25 5 7 32 66 35 -19 -31 -27 -49 -42 18 53 36 25 30 -8 -61 -52 -16 -9 6 51 64 17 -18 -17 -36 -60 -28 31 40 29 42 31 -28 -59 -36 -20 -20 18 67 50 6 -6 -15 -56 -60 -6 28 25 36 56 16 -40 -44 -28 -35 -19 41 64 29 12 8 -29 -68 -42 6 14 22 56 51 -9 -38 -28 -36 -46 -1 54 45 21 25 5 -51 -63 -22 1 4 38 68 31 -17 -23 -29 -55 -40 22 48 30 31 33 -15 -60 -43 -16 -14 11 57 57 10 -10 -14 -44 -64 -16 31 30 33 48 23 -38 -53 -27 -27 -20 31 67 35 7 2 -25 -65 -48 4 22 22 49 53 -3 -43 -35 -30 -43 -4 54 52 21 18 4 -46 -67 -25 7 8 35 64 34 -22 -29 -28 -48 -37 22 52 33 29 27 -15 -64 -46 -12 -8 14 59 59 7 -18 -16 -44 -60 -10 37 34 31 45 15 -42 -55 -26 -20 -15 39 68 33 -1 -3 -27 -65 -44 12 27 24 49 45 -14 -48 -35 -27 -33 5 60 51 17 12 -5 -55 -63 -16 14 14 39 62 20 -33 -35 -30 -46 -26 38 54 28 25 18 -30 -66 -39 -2 0 21 63 48 -9 -27 -25 -48 -49 7 47 34 31 36 -2 -57 -52 -20 -14 0 52 63 16 -10 -13 -40 -62 -22 29 31 30 48 26 -34 -53 -29 -27 -22 31 66 35 5 2 -22 -65 -48 6 21 25 50 51 -7 -44 -33 -34 -41 4 55 48 19 19 -1 -56 -60 -16 7 10 43 63 22 -28 -28 -32 -52 -23 36 49 28 32 20 -35 -64 -33 -6 -6 30 66 40 -7 -16 -23 -56 -46 15 40 30 38 40 -9 -57 -41 -19 -22 8 58 56 13 -3 -10 -50 -60 -10 26 25 36 55 15 -43 -46 -27 -36 -16 44 60 26 11 6 -37 -67 -31 11 14 28 61 37 -23 -38 -26 -43 -35 24 58 33 22 23 -19 -65 -46 -6 0 16 59 54 -2 -27 -21 -47 -52 1 45 35 29 38 -1 -54 -53 -18 -16 1 49 65 17 -10 -11 -40 -62 -22 29 30 32 49 20 -39 -51 -27 -27 -20 38 64 31 3 3 -31 -68 -37 12 21 26 57 42 -19 -44 -30 -37 -34 19 60 38 16 17 -16 -65 -49 -1 7 17 56 57 -1 -33 -26 -40 -50 1 50 41 24 32 1 -54 -54 -16 -6 3 51 62 13 -17 -17 -40 -60 -18 37 36 30 45 17 -45 -54 -25 -21 -11 41 67 27 -4 -4 -35 -65 -32 22 28 32 53 33 -29 -47 -30 -32 -25 30 62 34 11 10 -23 -67 -44 6 14 23 58 46 -16 -37 -27 -40 -41 17 57 36 21 25 -16 -64 -48 -7 -1 13 59 55 2 -26 -22 -46 -52 1 48 33 30 37 -3 -54 -47 -17 -15 2 55 60 11 -12 -14 -48 -60 -10 33 29 34 49 10 -48 -45 -23 -28 -8 49 60 20 5 -2 -45 -65 -20 20 19 35 59 20 -36 -39 -28 -40 -21 42 58 24 17 10 -39 -67 -28 6 8 34 67 30 -24 -29 -28 -53 -30 33 48 27 30 22 -32 -63 -31 -6 -7 30 67 35 -12 -16 -26 -59 -39 23 40 27 41 32 -27 -58 -31 -19 -18 25 67 40 -2 -3 -25 -62 -45 14 29 25 48 43 -20 -49 -31 -30 -32 19 65 40 11 10 -20 -66 -48 5 14 18 56 48 -12 -38 -28 -39 -40 14 56 36 21 24 -15 -62 -45 -8 -2 17 60 53 -4 -25 -24 -47 -48 9 48 33 33 37 -12 -60 -44 -15 -14 13 62 50 3 -10 -19 -55 -53 4 35 27 40 45 -9 -55 -38 -24 -28 11 62 50 10 4 -14 -60 -53 -1 22 21 47 52 -5 -45 -32 -33 -38 9 58 42 17 18 -12 -62 -51 -5 8 17 54 52 -5 -34 -24 -42 -49 7 52 34 26 31 -11 -60 -49 -11 -9 14 61 52 -2 -18 -19 -51 -51 7 41 31 36 40 -12 -57 -42 -18 -22 14 65 49 4 -1 -18 -58 -49 6 30 26 47 46 -13 -50 -32 -29 -33 16 61 40 13 10 -18 -63 -49 3 14 21 56 47 -14 -39 -25 -41 -37 21 55 34 20 23 -21 -65 -42 -3 0 22 64 44 -10 -23 -27 -53 -40 21 45 27 34 30 -27 -61 -34 -15 -13 29 66 35 -5 -9 -27 -62 -38 20 34 29 47 31 -33 -52 -29 -27 -19 37 64 29 4 2 -35 -67 -30 17 19 32 57 28 -33 -41 -29 -40 -21 42 57 25 16 6 -44 -64 -23 7 9 40 63 21 -28 -27 -34 -53 -14 43 43 25 32 8 -50 -57 -17 -7 4 49 63 12 -19 -17 -43 -58 -5 39 30 33 43 1 -52 -45 -20 -24 5 59 54 7 -3 -12 -54 -56 3 29 25 45 49 -11 -46 -33 -28 -35 15 63 42 11 12 -19 -65 -47 6 14 22 58 42 -19 -38 -27 -43 -34 28 56 30 22 20 -31 -66 -32 1 2 34 66 32 -18 -22 -31 -58 -29 34 42 26 38 18 -42 -59 -25 -14 -4 46 65 17 -11 -10 -40 -62 -10 34 28 34 49 6 -48 -43 -24 -30 2 57 53 13 3 -10 -57 -57 -2 23 20 47 51 -8 -44 -28 -34 -39 15 60 38 17 19 -20 -66 -43 2 7 27 61 41 -17 -30 -27 -49 -34 30 50 26 30 21 -38 -63 -25 -7 -3 39 67 24 -17 -16 -35 -61 -18 36 34 30 45 11 -50 -48 -20 -23 1 58 56 8 -4 -11 -52 -59 -1 31 23 44 49 -8 -49 -33 -28 -32 16 62 40 9 11 -24 -66 -40 7 14 26 61 38 -23 -36 -27 -45 -28 35 54 24 25 13 -42 -65 -23 0 4 43 64 17 -24 -22 -36 -55 -7 44 36 26 37 0 -56 -47 -13 -13 9 62 51 3 -10 -19 -55 -48 11 35 24 45 39 -21 -54 -29 -24 -22 30 68 32 3 1 -32 -67 -28 18 17 35 57 22 -38 -35 -26 -41 -10 51 50 18 18 -1 -55 -56 -8 6 14 53 55 -3 -32 -25 -44 -44 13 51 31 28 30 -20 -64 -36 -8 -6 29 66 35 -15 -15 -30 -60 -29 31 37 27 44 18 -45 -50 -23 -22 -2 53 61 12 -5 -9 -52 -59 -1 31 22 42 47 -9 -50 -32 -30 -32 19 62 36 11 10 -27 -67 -36 11 14 31 60 29 -30 -34 -27 -47 -18 43 53 22 25 4 -53 -57 -14 0 9 51 59 2 -25 -20 -45 -48 10 47 30 31 35 -22 -60 -35 -13 -13 29 67 32 -7 -10 -32 -64 -26 29 31 31 50 14 -45 -45 -24 -27 -1 56 53 14 2 -11 -57 -53 3 21 22 52 46 -17 -43 -27 -36 -31 28 58 28 16 14 -36 -66 -26 7 6 38 64 16 -30 -26 -32 -51 -7 47 38 24 32 -6 -59 -45 -11 -7 18 63 45 -7 -18 -24 -56 -37 26 40 26 43 25 -39 -54 -24 -20 -10 48 63 16 -3 -6 -48 -60 -3 29 24 43 48 -9 -49 -32 -29 -30 20 63 33 10 9 -29 -67 -30 12 13 34 62 22 -32 -31 -29 -46 -11 48 45 21 26 -4 -58 -49 -7 0 15 60 47 -9 -25 -25 -54 -37 27 43 26 36 22 -41 -58 -24 -15 -5 47 62 13 -11 -12 -48 -58 0 34 25 39 43 -14 -57 -32 -23 -24 27 64 33 3 0 -33 -65 -24 21 19 36 57 14 -40 -36 -31 -41 0 54 42 16 18 -13 -63 -45 -1 5 25 61 39 -19 -30 -28 -51 -28 37 45 26 31 10 -50 -56 -15 -8 7 54 55 1 -18 -21 -52 -48 15 40 26 40 32 -32 -55 -28 -21 -14 43 64 20 -3 -6 -46 -63 -7 27 22 42 49 -5 -49 -32 -31 -31 22 63 33 9 9 -32 -67 -28 12 12 36 60 17 -36 -30 -31 -47 0 52 41 21 26 -12 -64 -41 -3 0 24 65 36 -19 -22 -31 -57 -22 38 41 26 39 6 -51 -49 -14 -15 10 61 49 -2 -10 -22 -56 -41 21 33 26 47 27 -37 -50 -22 -27 -9 49 58 16 3 -8 -53 -55 1 21 22 50 45 -19 -43 -28 -36 -26 35 58 23 17 10 -46 -63 -14 7 12 51 58 -3 -32 -24 -42 -41 19 54 27 28 25 -33 -60 -25 -4 -3 42 63 13 -19 -17 -43 -55 -1 41 29 39 37 -18 -59 -32 -19 -16 33 66 30 -3 -5 -40 -64 -16 28 21 37 50 -1 -48 -33 -28 -31 18 60 34 9 10 -32 -64 -27 13 12 36 59 14 -35 -29 -31 -44 4 54 39 20 22 -22 -65 -37 -1 0 32 64 27 -22 -21 -35 -56 -11 44 35 28 36 -7 -58 -40 -12 -14 22 64 37 -8 -9 -32 -62 -24 28 28 32 49 6 -50 -41 -24 -26 14 64 38 5 5 -27 -65 -33 16 15 33 58 16 -38 -34 -28 -39 1 56 42 17 18 -18 -64 -38 6 4 29 60 26 -25 -27 -30 -50 -10 46 39 24 33 -9 -61 -41 -7 -7 25 65 33 -14 -15 -32 -60 -21 35 32 29 43 0 -54 -42 -17 -21 17 65 38 -1 -4 -30 -64 -26 23 23 32 53 8 -47 -37 -25 -33 11 59 40 11 11 -27 -67 -32 14 10 35 60 16 -35 -29 -32 -45 5 54 36 19 22 -21 -65 -34 -1 0 34 64 20 -24 -20 -38 -54 -2 45 33 30 35 -17 -60 -33 -12 -13 34 67 24 -11 -11 -41 -60 -6 33 26 37 44 -14 -52 -33 -23 -22 32 63 26 3 0 -45 -64 -12 22 17 45 50 -7 -43 -29 -37 -31 28 58 28 15 11 -43 -64 -15 7 11 50 56 -3 -32 -25 -45 -39 26 49 24 31 18 -43 -59 -19 -8 4 53 56 0 -19 -20 -52 -43 23 37 26 41 22 -41 -51 -20 -22 0 56 53 5 -4 -17 -60 -42 13 27 27 51 25 -40 -41 -26 -34 -4 53 47 12 11 -17 -64 -40 9 13 29 60 23 -31 -32 -30 -45 -4 51 38 20 25 -19 -65 -35 -1 -1 34 67 21 -22 -18 -37 -53 -1 48 30 30 34 -21 -61 -31 -13 -9 39 64 18 -10 -11 -46 -55 1 34 23 41 38 -24 -53 -27 -25 -15 43 60 17 3 -7 -54 -54 0 21 23 52 39 -25 -41 -27 -39 -18 45 53 18 18 -4 -60 -49 -1 7 24 60 36 -22 -26 -29 -52 -14 46 40 23 31 -8 -60 -40 -7 -8 27 63 29 -16 -13 -37 -59 -11 39 30 32 38 -16 -55 -32 -17 -16 34 63 22 -4 -8 -46 -58 -2 26 19 45 41 -21 -46 -25 -32 -20 42 56 18 10 -5 -55 -52 0 14 21 56 37 -24 -33 -28 -46 -16 46 44 20 25 -8 -61 -44 -2 0 26 64 30 -21 -20 -33 -56 -6 44 35 27 35 -19 -62 -31 -12 -10 37 63 20 -11 -11 -45 -54 2 34 26 43 37 -26 -52 -26 -26 -12 47 57 13 4 -11 -58 -49 8 20 24 55 31 -33 -36 -26 -40 -7 54 44 16 18 -16 -65 -36 6 7 32 63 17 -28 -24 -34 -49 7 50 31 27 25 -31 -61 -25 -6 -3 47 58 6 -17 -18 -50 -45 21 39 25 41 23 -42 -51 -19 -20 3 58 47 2 -4 -21 -63 -34 22 23 31 53 9 -44 -36 -26 -33 15 61 34 7 7 -35 -65 -18 15 13 45 56 -6 -38 -27 -38 -32 32 55 24 23 9 -49 -55 -8 0 14 58 44 -15 -22 -29 -55 -22 39 37 26 38 -5 -58 -37 -11 -12 27 67 26 -9 -8 -39 -59 -3 35 25 40 40 -21 -52 -28 -25 -13 45 57 14 5 -11 -58 -48 8 20 24 55 28 -33 -36 -27 -39 -2 55 40 16 16 -23 -63 -32 7 6 36 59 6 -32 -23 -39 -43 17 50 28 28 16 -44 -56 -17 -7 8 55 52 -6 -18 -22 -58 -30 32 36 28 43 2 -53 -39 -17 -21 22 66 32 -4 -3 -39 -61 -10 27 21 43 45 -19 -47 -27 -32 -19 43 55 18 11 -6 -58 -49 5 13 24 59 28 -32 -29 -30 -44 -2 52 36 21 22 -26 -65 -23 -1 3 42 60 5 -22 -20 -45 -43 23 43 25 35 18 -48 -49 -15 -15 10 60 41 -6 -9 -28 -59 -22 30 28 34 44 -7 -54 -30 -25 -21 34 62 20 3 -4 -52 -55 2 19 20 52 33 -28 -37 -26 -40 -7 53 43 15 19 -20 -64 -32 7 7 36 62 9 -30 -22 -41 -41 21 50 25 30 16 -45 -56 -14 -8 10 59 44 -9 -18 -27 -59 -21 35 30 30 43 -7 -55 -35 -17 -17 36 63 20 -6 -9 -50 -53 6 26 23 48 32 -32 -43 -23 -33 -3 56 43 10 11 -23 -63 -33 13 13 37 57 5 -36 -28 -39 -38 25 53 23 23 7 -51 -55 -9 0 17 60 39 -16 -21 -28 -55 -11 43 33 28 36 -18 -60 -30 -12 -10 42 61 11 -12 -16 -52 -46 17 33 25 46 19 -44 -41 -22 -27 12 62 36 3 2 -33 -65 -14 21 17 45 48 -13 -42 -24 -38 -23 42 52 18 17 -9 -60 -44 4 5 30 62 21 -30 -22 -35 -48 10 49 28 27 22 -39 -58 -18 -7 5 58 49 -7 -16 -25 -56 -24 35 30 30 43 -5 -54 -33 -17 -17 34 62 18 -4 -8 -49 -50 8 28 24 49 27 -39 -41 -24 -35 5 57 39 9 12 -32 -65 -20 13 12 44 52 -10 -36 -24 -40 -27 41 47 20 23 -2 -60 -43 -2 1 28 63 21 -23 -20 -39 -48 11 45 26 35 23 -40 -54 -17 -14 6 60 43 -4 -8 -27 -62 -20 33 24 33 43 -13 -51 -28 -26 -17 41 56 14 2 -8 -59 -44 12 18 28 56 17 -40 -32 -30 -38 15 58 29 17 10 -42 -59 -10 7 14 56 44 -19 -26 -27 -49 -14 45 36 23 28 -20 -64 -28 -5 -3 43 59 5 -18 -18 -54 -39 25 37 25 43 8 -51 -40 -18 -20 23 65 25 -3 -6 -45 -55 4 28 20 49 31 -33 -41 -23 -33 -1 57 41 9 10 -28 -63 -21 13 13 43 52 -9 -36 -23 -42 -24 40 46 19 24 -7 -61 -40 0 2 31 62 14 -25 -18 -43 -45 19 43 24 35 15 -49 -48 -13 -12 16 62 32 -9 -7 -38 -57 -6 32 23 41 36 -29 -47 -21 -27 -4 56 46 7 5 -25 -62 -25 20 18 40 52 -6 -43 -25 -35 -24 38 51 18 18 -7 -61 -41 3 5 30 60 15 -29 -22 -38 -43 22 51 25 28 12 -51 -50 -9 -9 16 62 32 -17 -13 -35 -56 0 40 25 36 30 -35 -51 -20 -20 2 59 43 -2 -3 -28 -63 -20 24 20 38 47 -16 -48 -26 -32 -16 48 52 12 13 -14 -61 -34 12 10 35 56 2 -35 -24 -40 -35 31 50 21 23 0 -57 -46 -3 1 28 61 19 -26 -17 -41 -47 14 46 25 33 16 -48 -48 -15 -12 15 64 34 -9 -10 -36 -58 -2 34 20 41 34 -32 -47 -21 -28 1 54 43 1 4 -29 -64 -18 21 15 43 46 -19 -39 -23 -37 -12 49 44 14 17 -19 -65 -29 9 7 43 54 -4 -29 -22 -45 -29 36 43 23 31 -6 -58 -34 -6 -6 35 63 9 -17 -15 -50 -41 23 36 24 43 7 -51 -38 -16 -21 27 63 21 -4 -7 -51 -51 9 27 25 50 21 -39 -33 -24 -30 18 60 27 8 3 -47 -56 -3 14 18 56 30 -30 -29 -27 -43 7 54 30 21 18 -39 -59 -15 -2 12 59 40 -18 -21 -28 -54 -6 45 29 28 29 -31 -55 -21 -15 3 56 44 -6 -8 -27 -60 -14 31 26 38 40 -22 -51 -22 -26 -7 53 48 5 5 -22 -63 -25 21 18 40 50 -13 -41 -24 -38 -18 47 46 15 17 -17 -64 -29 6 7 43 56 -5 -29 -21 -45 -28 38 39 21 30 -13 -61 -30 -6 -6 41 58 5 -19 -18 -54 -33 30 32 25 39 -5 -56 -32 -19 -15 42 57 11 -4 -11 -59 -39 20 23 29 52 1 -47 -27 -27 -25 35 55 18 9 -8 -60 -41 8 12 31 57 7 -37 -22 -35 -32 32 50 21 25 -2 -58 -42 -2 0 32 61 10 -24 -19 -46 -40 27 40 22 35 2 -56 -35 -12 -12 32 63 15 -10 -15 -53 -44 20 30 24 45 6 -50 -33 -22 -22 32 58 16 3 -8 -55 -44 15 18 28 53 8 -39 -26 -31 -32 30 54 18 17 -3 -57 -42 4 5 31 60 10 -29 -22 -41 -37 28 44 23 31 0 -57 -38 -7 -7 34 62 11 -19 -16 -49 -41 26 34 25 42 0 -55 -32 -16 -17 38 60 11 -2 -11 -56 -39 21 22 31 49 -1 -44 -26 -27 -23 38 54 14 10 -11 -60 -35 10 9 36 55 -1 -36 -23 -39 -27 38 43 18 25 -14 -61 -32 0 1 42 57 -1 -22 -20 -51 -27 36 34 26 37 -16 -60 -25 -11 -6 47 53 0 -10 -22 -58 -22 32 24 36 43 -20 -50 -24 -26 -8 53 46 4 4 -27 -61 -18 20 16 46 44 -21 -37 -24 -39 -4 53 36 15 15 -34 -60 -13 5 13 54 40 -19 -25 -27 -48 1 49 28 26 21 -37 -55 -14 -6 13 62 34 -15 -14 -36 -54 5 40 22 39 23 -43 -44 -16 -22 19 63 27 -4 -4 -46 -52 8 25 25 51 16 -43 -32 -25 -29 25 57 19 8 -4 -55 -44 7 10 30 57 7 -37 -22 -35 -32 34 49 18 26 -7 -60 -34 1 0 40 58 2 -22 -19 -50 -29 38 34 25 35 -15 -57 -25 -12 -7 50 50 -4 -9 -24 -59 -17 31 23 35 38 -24 -49 -21 -27 -1 56 39 3 2 -34 -59 -9 21 17 50 32 -30 -34 -25 -37 12 56 29 16 7 -48 -54 -3 6 23 59 24 -29 -22 -35 -43 20 48 22 30 5 -54 -40 -3 -8 33 60 13 -18 -16 -50 -36 31 31 25 41 -8 -54 -27 -17 -11 46 52 3 -3 -21 -61 -22 25 20 37 43 -20 -44 -21 -33 -8 52 38 6 8 -34 -60 -11 16 13 53 36 -26 -28 -28 -42 8 52 26 21 12 -49 -51 -4 0 21 61 21 -23 -17 -41 -44 23 40 25 37 2 -53 -35 -12 -12 39 60 9 -8 -17 -55 -31 28 24 30 45 -15 -52 -24 -27 -11 51 44 6 4 -26 -62 -14 22 15 46 40 -26 -35 -24 -37 4 54 29 14 8 -44 -55 -2 6 20 58 22 -28 -22 -36 -41 23 45 20 31 1 -56 -37 -6 -6 35 59 5 -18 -19 -53 -29 32 30 28 39 -17 -54 -22 -19 -5 53 44 -1 -2 -28 -60 -10 26 19 44 32 -31 -39 -21 -33 10 59 27 8 4 -50 -50 3 11 24 57 14 -34 -23 -36 -34 31 48 19 23 -7 -60 -33 1 2 41 55 -4 -23 -23 -52 -19 40 31 26 29 -28 -56 -17 -14 6 58 36 -8 -8 -35 -54 6 31 23 43 19 -42 -35 -19 -26 27 59 20 4 -8 -57 -39 14 16 30 52 -3 -39 -23 -36 -19 44 43 13 17 -26 -61 -17 9 9 52 41 -20 -24 -28 -49 3 50 26 27 15 -46 -48 -8 -6 25 63 17 -19 -14 -48 -39 26 32 25 41 -7 -53 -26 -17 -9 47 49 1 -1 -25 -62 -14 24 18 40 36 -31 -40 -22 -31 9 57 28 7 4 -47 -51 4 10 23 58 13 -35 -23 -36 -31 35 43 19 24 -11 -61 -27 2 1 47 49 -9 -20 -26 -51 -8 43 26 29 25 -38 -49 -13 -15 16 61 25 -11 -7 -47 -47 16 29 24 47 4 -49 -29 -22 -18 44 50 8 4 -22 -60 -20 21 16 43 41 -24 -37 -21 -39 6 54 28 14 9 -47 -52 0 6 23 58 13 -30 -21 -40 -35 34 41 20 30 -13 -59 -27 -4 0 49 45 -9 -13 -27 -54 -3 38 24 35 23 -42 -44 -13 -21 23 61 19 -4 -7 -54 -42 20 24 30 48 -5 -48 -22 -28 -14 49 42 9 11 -29 -61 -10 15 16 55 33 -29 -26 -28 -40 18 50 23 22 3 -57 -40 0 0 36 59 1 -22 -19 -51 -21 40 30 28 30 -30 -54 -16 -13 8 59 30 -11 -8 -42 -52 13 31 23 43 7 -48 -31 -22 -20 42 52 5 5 -20 -61 -20 21 16 45 39 -26 -35 -22 -38 7 55 25 16 6 -50 -45 2 4 29 58 7 -30 -20 -43 -26 40 37 22 29 -23 -58 -18 -7 6 57 35 -14 -13 -36 -52 10 38 23 39 10 -50 -32 -17 -18 38 56 7 -3 -17 -57 -22 25 19 39 40 -27 -39 -21 -32 9 56 27 9 2 -49 -48 5 11 29 56 4 -38 -21 -40 -22 42 40 15 22 -26 -59 -13 -1 9 57 34 -20 -19 -38 -45 15 40 21 36 4 -54 -33 -9 -10 42 53 0 -10 -23 -59 -16 33 20 38 32 -35 -41 -18 -24 18 60 20 3 -5 -52 -41 15 16 31 50 -8 -38 -23 -36 -10 48 38 14 15 -37 -56 -4 7 19 58 22 -29 -19 -38 -34 29 42 20 28 -13 -60 -24 -5 0 51 45 -12 -12 -30 -53 3 37 22 38 15 -46 -34 -14 -20 35 57 7 -2 -16 -61 -24 24 18 37 40 -25 -41 -22 -31 9 57 21 8 2 -51 -43 8 10 30 55 -1 -35 -21 -42 -14 48 35 15 21 -36 -55 -11 0 18 60 23 -23 -16 -41 -41 26 35 22 36 -12 -56 -24 -12 -2 54 42 -8 -7 -33 -53 5 33 19 44 15 -46 -32 -19 -19 39 52 8 4 -20 -61 -20 20 15 46 36 -30 -33 -23 -37 16 54 19 15 -2 -56 -36 7 5 39 51 -9 -26 -23 -45 -7 47 27 23 19 -43 -48 -5 -9 26 59 11 -18 -16 -50 -29 34 26 29 35 -25 -51 -18 -20 8 60 29 -5 -3 -49 -46 14 22 27 49 -4 -45 -23 -29 -12 49 40 8 8 -34 -55 -1 11 21 55 17 -35 -23 -35 -29 36 42 15 22 -20 -61 -17 1 8 55 34 -18 -18 -35 -45 18 39 21 35 -3 -56 -27 -11 -5 48 46 -5 -7 -29 -54 -1 31 20 43 16 -44 -34 -19 -22 36 52 7 4 -20 -59 -17 20 13 45 36 -32 -31 -26 -37 21 53 18 16 -6 -58 -31 6 7 44 49 -17 -26 -26 -47 3 46 23 25 12 -51 -41 -5 -7 37 56 1 -15 -19 -52 -14 37 24 34 26 -41 -42 -14 -22 25 60 14 -3 -12 -57 -28 24 18 38 40 -26 -39 -21 -30 12 57 21 10 0 -55 -41 10 10 36 51 -12 -32 -21 -42 -3 50 26 16 12 -48 -45 -1 0 30 60 4 -22 -19 -48 -18 42 26 27 25 -38 -46 -11 -16 21 61 15 -10 -13 -51 -30 28 24 34 40 -27 -43 -18 -28 9 58 23 2 -2 -53 -40 15 15 32 49 -13 -41 -20 -35 -2 53 28 15 9 -47 -47 4 3 31 55 -1 -27 -21 -47 -13 45 28 22 20 -40 -46 -7 -10 26 60 9 -15 -16 -51 -24 32 25 28 33 -33 -45 -14 -21 19 59 18 -5 -10 -54 -32 22 19 37 41 -23 -42 -21 -31 12 57 21 9 -1 -54 -38 11 9 36 50 -14 -32 -20 -42 1 51 26 20 7 -50 -40 1 -3 36 55 -3 -21 -21 -51 -9 41 25 30 18 -44 -43 -12 -12 34 56 5 -8 -19 -56 -14 32 20 38 26 -39 -38 -16 -24 28 57 12 2 -14 -59 -23 20 15 45 34 -29 -31 -26 -35 22 52 16 16 -10 -58 -26 7 6 49 41 -21 -21 -30 -43 18 45 20 27 -4 -57 -27 -7 0 51 42 -12 -12 -34 -51 13 34 20 39 1 -51 -24 -17 -9 51 43 -2 -3 -35 -53 7 24 22 48 6 -45 -23 -26 -14 48 40 8 9 -34 -55 -1 12 21 56 10 -34 -19 -37 -20 44 34 17 19 -36 -52 -6 -1 23 60 11 -22 -16 -46 -24 37 29 25 29 -34 -46 -11 -14 20 61 14 -11 -13 -55 -27 28 21 35 34 -32 -39 -17 -27 20 56 15 4 -9 -59 -26 19 13 42 39 -30 -31 -22 -35 21 51 16 16 -8 -59 -23 7 6 49 38 -23 -22 -32 -43 21 44 17 30 -9 -57 -21 -6 3 52 36 -14 -12 -38 -46 19 33 22 39 -10 -53 -19 -18 0 58 32 -4 -3 -44 -46 15 21 25 45 -11 -43 -21 -30 -1 56 28 6 4 -48 -42 10 10 33 50 -9 -33 -21 -41 2 49 20 19 6 -51 -37 0 1 41 48 -11 -18 -27 -49 3 42 21 31 6 -52 -30 -10 -7 45 45 -6 -5 -33 -53 6 29 22 43 2 -48 -23 -22 -11 49 39 0 5 -39 -52 6 16 25 52 -1 -39 -21 -35 -9 49 29 13 12 -48 -44 3 3 31 54 -5 -27 -23 -46 -4 44 21 25 13 -48 -38 -5 -5 39 51 -6 -14 -26 -51 2 36 21 38 8 -49 -28 -17 -10 47 44 -3 0 -35 -52 5 22 22 47 -1 -43 -22 -28 -10 50 33 4 7 -43 -48 7 11 29 54 -4 -31 -21 -42 -3 48 25 19 10 -50 -41 1 -1 36 51 -8 -19 -26 -49 3 40 21 35 4 -53 -30 -10 -6 47 41 -8 -5 -36 -50 12 29 22 44 -5 -47 -22 -22 -5 54 32 2 2 -46 -45 13 14 32 48 -12 -36 -20 -35 6 55 23 13 -1 -52 -31 9 5 42 42 -16 -22 -26 -43 15 45 18 29 -5 -57 -22 -6 4 52 33 -15 -11 -40 -43 22 30 23 37 -18 -50 -17 -20 8 58 22 -5 -8 -52 -32 22 16 37 40 -28 -37 -19 -30 22 54 15 11 -11 -59 -21 12 10 48 30 -31 -22 -32 -32 33 41 14 22 -26 -57 -9 -1 17 56 15 -23 -16 -44 -24 37 26 25 27 -37 -44 -9 -13 28 55 6 -8 -20 -54 -9 32 19 40 19 -42 -31 -20 -19 41 44 2 5 -32 -54 3 17 22 51 2 -40 -21 -36 -11 50 28 13 9 -47 -44 5 3 35 50 -9 -23 -23 -46 5 45 21 27 1 -55 -28 -4 -1 52 38 -15 -11 -37 -44 20 30 22 37 -14 -51 -15 -19 7 57 21 -5 -7 -51 -30 23 18 36 34 -30 -35 -19 -30 27 52 12 10 -17 -58 -14 14 15 51 21 -33 -22 -33 -25 40 38 15 20 -34 -51 -3 -1 25 56 4 -21 -18 -49 -9 38 22 31 14 -48 -34 -9 -12 42 45 -5 -5 -32 -53 10 29 22 41 -3 -47 -19 -23 -5 56 27 1 -1 -49 -40 16 13 35 42 -22 -33 -22 -36 17 49 16 15 -10 -58 -19 6 10 53 26 -25 -19 -37 -32 36 35 20 26 -31 -51 -8 -9 23 57 8 -16 -19 -52 -11 37 18 34 16 -47 -31 -15 -11 43 44 -1 0 -33 -52 10 21 22 46 -5 -40 -19 -30 -1 54 23 9 1 -53 -33 12 8 40 40 -24 -27 -26 -37 22 45 16 23 -17 -56 -14 1 13 55 18 -22 -17 -44 -24 36 26 25 23 -39 -42 -8 -12 32 51 -1 -8 -24 -55 -1 30 20 43 7 -47 -23 -22 -7 53 33 1 2 -44 -41 14 13 32 43 -19 -34 -21 -37 16 49 17 15 -11 -57 -18 6 9 53 25 -28 -18 -36 -28 38 31 19 24 -35 -50 -7 -9 27 55 0 -14 -18 -52 -4 36 20 36 8 -49 -26 -12 -6 50 36 -4 -2 -41 -44 16 19 28 42 -20 -38 -20 -31 15 52 15 9 -11 -56 -20 16 11 49 24 -31 -20 -32 -26 40 33 16 17 -38 -48 -3 -3 28 53 -4 -20 -22 -48 1 39 17 31 2 -53 -25 -11 -3 52 33 -11 -6 -44 -39 23 23 28 35 -28 -40 -14 -25 21 53 11 4 -18 -56 -11 20 15 47 14 -38 -21 -33 -16 46 31 12 10 -44 -44 5 2 36 46 -13 -22 -25 -43 11 44 17 27 -10 -55 -18 -5 7 57 21 -18 -13 -46 -27 33 22 30 25 -40 -36 -13 -18 35 45 1 0 -27 -54 4 22 22 46 -2 -42 -19 -30 -1 53 22 9 -1 -53 -30 14 7 44 32 -27 -23 -28 -31 32 39 13 23 -31 -50 -5 -1 23 55 2 -23 -21 -48 -5 39 19 30 5 -51 -26 -10 -4 48 36 -9 -7 -43 -38 23 21 29 35 -27 -40 -16 -25 24 51 9 4 -20 -55 -2 19 16 50 8 -38 -19 -34 -9 49 27 14 7 -49 -36 8 5 42 40 -22 -18 -30 -39 25 38 19 27 -25 -53 -9 -7 19 55 8 -14 -17 -49 -8 35 19 34 11 -49 -26 -15 -6 51 36 -5 -1 -43 -39 19 17 31 38 -27 -35 -18 -30 23 48 9 10 -21 -55 -7 10 16 51 6 -32 -18 -38 -8 46 22 16 5 -51 -29 3 2 47 37 -19 -15 -36 -37 29 31 21 29 -30 -45 -9 -11 26 54 4 -7 -21 -53 0 30 19 41 1 -46 -22 -20 -1 54 24 1 -2 -50 -30 19 12 42 32 -30 -27 -23 -27 35 41 10 14 -34 -49 2 4 27 53 -6 -25 -20 -46 8 44 19 27 -8 -54 -17 -5 6 57 22 -14 -12 -47 -22 34 21 32 20 -42 -31 -14 -13 43 41 -2 0 -36 -45 14 20 27 43 -18 -36 -16 -30 19 51 10 10 -15 -56 -10 13 17 51 8 -31 -18 -37 -12 46 22 19 8 -52 -30 2 1 47 34 -19 -14 -36 -34 29 27 22 29 -34 -42 -10 -13 31 51 -2 -7 -26 -50 6 28 20 43 -8 -46 -19 -26 8 55 16 3 -8 -55 -17 19 14 46 18 -37 -22 -30 -17 46 29 11 10 -47 -39 8 3 38 43 -19 -19 -29 -36 29 36 17 26 -26 -49 -6 -7 24 53 -1 -13 -18 -48 1 31 16 36 -3 -49 -17 -17 8 55 19 -5 -10 -52 -19 25 15 41 21 -40 -25 -24 -16 47 33 6 8 -44 -41 10 8 35 41 -20 -25 -26 -36 28 38 13 23 -27 -50 -4 0 24 52 -4 -21 -23 -47 5 39 17 31 -6 -53 -15 -12 7 54 17 -9 -12 -50 -17 30 16 38 19 -42 -24 -20 -12 50 31 0 0 -44 -38 15 11 36 35 -30 -27 -25 -30 34 39 10 15 -34 -49 3 3 30 48 -11 -22 -23 -41 15 42 18 26 -18 -54 -8 -8 15 55 7 -15 -16 -50 -6 35 18 35 3 -49 -19 -17 1 53 22 -4 -5 -49 -24 25 15 38 24 -39 -23 -23 -16 46 34 5 5 -45 -39 12 8 39 39 -25 -22 -26 -34 30 39 15 21 -34 -46 -2 -2 29 50 -8 -17 -23 -44 13 36 17 32 -17 -49 -11 -13 18 56 6 -8 -17 -51 -3 28 18 39 2 -46 -17 -23 2 55 20 2 -8 -54 -19 20 14 44 19 -36 -21 -29 -14 46 28 10 7 -51 -32 9 6 45 32 -24 -17 -36 -29 35 29 18 20 -41 -38 -3 -5 38 45 -11 -9 -32 -39 22 26 22 33 -26 -40 -14 -17 30 47 1 -1 -27 -50 8 23 23 43 -14 -38 -16 -29 19 50 10 10 -19 -54 -4 12 19 49 1 -33 -17 -39 2 49 17 21 -6 -53 -17 1 11 54 14 -21 -15 -44 -10 39 18 30 8 -51 -22 -11 0 52 25 -9 -8 -49 -24 28 18 35 18 -41 -26 -20 -15 48 31 0 1 -45 -33 18 11 38 31 -32 -22 -25 -23 40 35 9 10 -42 -40 5 1 37 40 -20 -18 -31 -36 31 34 18 23 -35 -43 -5 -7 36 45 -8 -11 -28 -44 18 27 22 32 -27 -38 -12 -20 28 48 2 -1 -26 -48 9 19 23 43 -15 -36 -17 -32 21 48 10 11 -22 -53 -1 8 22 50 -6 -30 -20 -39 12 43 14 22 -17 -54 -7 -1 16 53 5 -20 -18 -45 2 38 18 32 -7 -50 -14 -12 11 54 11 -8 -15 -53 -5 29 17 40 1 -46 -17 -23 3 52 16 3 -12 -53 -12 17 13 45 9 -36 -17 -34 -2 49 20 14 -3 -53 -17 8 9 52 14 -29 -15 -42 -10 42 21 23 3 -51 -22 -6 4 54 19 -17 -11 -45 -16 31 18 32 10 -46 -21 -16 -3 53 22 -5 -7 -51 -21 23 13 40 16 -39 -21 -25 -8 49 24 5 0 -52 -23 13 9 47 20 -31 -17 -35 -14 44 22 17 6 -50 -24 2 5 49 24 -22 -13 -41 -21 37 20 26 13 -48 -24 -9 -4 52 25 -9 -8 -46 -22 28 17 37 18 -43 -23 -21 -7 50 26 1 1 -49 -25 19 12 44 19 -34 -19 -30 -14 46 22 11 4 -51 -28 7 8 48 21 -27 -15 -39 -17 40 19 23 7 -49 -24 -3 0 52 22 -17 -10 -44 -16 33 17 33 11 -46 -20 -16 -1 52 22 -5 -6 -50 -17 23 15 42 10 -38 -21 -27 -3 49 18 7 -3 -52 -16 12 12 49 12 -32 -16 -37 -7 46 18 20 -2 -54 -17 1 9 53 12 -21 -15 -44 -5 39 19 30 -2 -50 -14 -12 9 54 11 -8 -14 -49 -5 28 16 41 -3 -42 -15 -23 10 53 11 3 -16 -54 -4 16 19 46 -7 -34 -17 -33 15 47 10 17 -19 -51 -3 3 22 51 -6 -22 -21 -42 15 38 15 25 -22 -47 -6 -8 26 49 -5 -10 -25 -46 17 27 20 34 -25 -39 -10 -17 30 45 -1 1 -31 -45 14 18 27 37 -26 -28 -19 -24 35 39 5 10 -38 -39 10 6 34 38 -24 -19 -28 -26 38 30 13 15 -43 -33 3 0 45 33 -20 -14 -37 -25 34 22 25 16 -46 -27 -8 -3 50 25 -11 -8 -49 -21 28 15 38 13 -45 -19 -21 -3 54 17 2 -6 -52 -14 19 13 47 6 -37 -16 -34 2 49 15 14 -12 -54 -9 4 18 51 -2 -24 -18 -43 9 39 15 25 -17 -47 -6 -9 23 49 -3 -10 -25 -44 15 28 21 33 -27 -39 -10 -19 32 44 -2 3 -34 -41 18 16 29 32 -27 -28 -20 -20 40 36 4 7 -43 -34 12 7 41 30 -29 -18 -31 -20 41 22 16 7 -49 -23 3 2 48 19 -20 -13 -42 -13 38 17 29 1 -47 -16 -11 7 54 10 -9 -16 -49 -4 28 16 38 -9 -41 -14 -24 16 49 5 4 -23 -50 5 15 25 43 -17 -29 -17 -31 28 41 8 17 -35 -43 5 0 35 38 -21 -17 -30 -31 34 25 18 16 -44 -29 -2 -4 44 29 -15 -10 -42 -21 33 16 30 9 -46 -17 -15 2 53 15 -4 -10 -50 -10 24 16 42 0 -38 -15 -28 11 48 9 11 -21 -50 2 7 25 48 -13 -24 -20 -33 25 36 11 19 -34 -42 2 -3 38 41 -17 -12 -32 -32 31 23 23 20 -41 -28 -5 -7 46 26 -10 -6 -45 -18 29 14 35 9 -44 -16 -21 4 51 14 4 -14 -54 -5 16 19 48 -6 -33 -17 -34 17 44 8 14 -25 -47 3 2 30 44 -15 -18 -27 -34 28 29 16 20 -40 -35 -2 -5 44 29 -15 -11 -40 -23 31 17 30 11 -45 -19 -15 1 50 15 -4 -11 -50 -7 23 16 42 -3 -38 -16 -28 15 47 8 12 -24 -49 3 8 26 42 -17 -23 -22 -33 31 33 12 16 -40 -34 4 -1 43 30 -22 -11 -37 -21 35 21 26 9 -47 -17 -11 3 50 11 -10 -14 -49 -3 27 16 37 -10 -41 -13 -23 21 48 5 4 -27 -46 10 11 27 38 -23 -24 -21 -26 36 28 10 11 -44 -30 8 4 44 24 -25 -14 -36 -14 40 17 23 1 -51 -13 -6 11 52 5 -13 -19 -47 9 28 17 34 -20 -39 -8 -18 31 44 -4 0 -35 -38 21 14 32 28 -33 -22 -22 -15 43 26 5 1 -49 -19 13 12 46 9 -30 -17 -36 3 42 13 21 -14 -49 -4 -3 23 46 -10 -14 -24 -38 22 29 19 24 -37 -34 -6 -9 43 32 -10 -6 -41 -21 25 14 35 12 -41 -17 -23 2 49 12 3 -14 -50 -1 16 18 45 -11 -28 -16 -30 25 40 9 15 -34 -39 8 1 37 31 -22 -15 -33 -22 39 18 20 7 -48 -19 -2 3 50 10 -13 -14 -47 1 31 14 34 -17 -42 -10 -16 26 44 -2 3 -32 -40 18 13 30 30 -36 -22 -22 -14 46 24 7 0 -49 -18 12 11 48 5 -30 -15 -37 6 41 14 21 -21 -45 -1 -2 27 42 -12 -13 -28 -33 28 25 20 20 -40 -27 -7 -5 49 23 -9 -9 -47 -10 27 14 37 -2 -40 -13 -21 16 48 6 4 -26 -45 9 11 28 35 -26 -21 -22 -23 41 27 9 7 -46 -23 6 6 49 14 -24 -15 -40 1 39 14 26 -14 -47 -7 -9 25 44 -8 -9 -28 -37 23 21 24 24 -38 -25 -12 -7 47 22 -6 -4 -47 -12 20 16 43 -2 -37 -14 -27 16 45 6 10 -28 -44 7 5 32 36 -24 -20 -27 -23 38 23 16 7 -47 -21 2 6 49 11 -20 -13 -43 4 33 14 30 -19 -42 -5 -13 28 42 -8 -5 -34 -33 25 14 30 21 -40 -19 -19 -4 48 17 1 -9 -51 -6 16 16 43 -11 -30 -17 -30 24 39 9 15 -35 -37 7 1 39 27 -21 -13 -36 -14 38 17 23 -3 -49 -10 -7 15 50 -1 -11 -22 -44 16 24 19 29 -32 -30 -12 -12 41 28 -5 -1 -45 -21 24 12 40 5 -38 -14 -29 10 47 7 11 -24 -47 5 6 28 36 -23 -20 -27 -24 37 23 16 6 -48 -20 2 7 49 10 -19 -15 -42 8 33 14 29 -24 -40 -5 -13 34 38 -11 -4 -39 -28 27 16 34 12 -40 -16 -21 2 51 11 3 -16 -49 3 13 22 40 -20 -25 -19 -25 36 26 8 7 -44 -25 7 7 46 12 -24 -13 -39 2 38 14 26 -19 -44 -3 -7 30 41 -11 -8 -35 -30 29 18 27 15 -42 -19 -16 3 51 9 -1 -14 -48 4 18 17 38 -19 -29 -18 -24 35 32 3 6 -43 -26 13 5 44 14 -30 -13 -36
0.000000 0.049907 0.099628 0.149166 0.198522 0.247699 0.296699 0.345523 0.394174 0.442652 0.490961 0.539101 0.587075 0.634885 0.682531 0.730015 0.777340 0.824507 0.871517 0.918372 0.965074 1.011623 1.058022 1.104272 1.150374 1.196330 1.242141 1.287808 1.333333 1.378718 1.423962 1.469069 1.514038 1.558872 1.603571 1.648137 1.692570 1.736873 1.781045 1.825089 1.869006 1.912795 1.956460 2.000000 2.043417 2.086711 2.129885 2.172938 2.215872 2.258687 2.301386 2.343968 2.386435 2.428787 2.471026 2.513152 2.555167 2.597071 2.638865 2.680550 2.722126 2.763595 2.804958 2.846215 2.887367 2.928415 2.969359 3.010201 3.050941 3.091580 3.132119 3.172558 3.212898 3.253140 3.293285 3.333333 3.373285 3.413142 3.452904 3.492573 3.532148 3.571630 3.611020 3.650319 3.689527 3.728645 3.767674 3.806614 3.845465 3.884229 3.922905 3.961496 4.000000 4.038419 4.076753 4.115003 4.153169 4.191253 4.229253 4.267172 4.305009 4.342765 4.380440 4.418036 4.455552 4.492989 4.530348 4.567629 4.604832 4.641958 4.679008 4.715982 4.752880 4.789703 4.826451 4.863125 4.899726 4.936253 4.972707 5.009089 5.045398 5.081636 5.117803 5.153899 5.189925 5.225881 5.261768 5.297585 5.333333 5.369014 5.404626 5.440170 5.475648 5.511059 5.546403 5.581681 5.616894 5.652041 5.687123 5.722141 5.757095 5.791984 5.826810 5.861573 5.896273 5.930911 5.965486 6.000000 6.034452 6.068843 6.103173 6.137442 6.171652 6.205801 6.239891 6.273922 6.307893 6.341806 6.375661 6.409457 6.443196 6.476877 6.510501 6.544069 6.577579 6.611034 6.644432 6.677775 6.711062 6.744294 6.777471 6.810593 6.843661 6.876675 6.909635 6.942542 6.975395 7.008195 7.040942 7.073637 7.106280 7.138870 7.171409 7.203896 7.236331 7.268716 7.301050 7.333333 7.365566 7.397749 7.429882 7.461965 7.493999 7.525984 7.557919 7.589806 7.621645 7.653435 7.685177 7.716871 7.748518 7.780117 7.811669 7.843174 7.874632 7.906043 7.937408 7.968727 8.000000 8.031227 8.062409 8.093545 8.124636 8.155682 8.186683 8.217640 8.248552 8.279420 8.310244 8.341024 8.371761 8.402454 8.433104 8.463710 8.494274 8.524795 8.555274 8.585710 8.616104 8.646455 8.676765 8.707034 8.737260 8.767446 8.797590 8.827694 8.857756 8.887778 8.917759 8.947700 8.977601 9.007461 9.037282 9.067063 9.096805 9.126507 9.156170 9.185794 9.215379 9.244926 9.274433 9.303902 9.333333 9.362726 9.392081 9.421398 9.450677 9.479918 9.509122 9.538289 9.567419 9.596511 9.625567 9.654586 9.683569 9.712515 9.741424 9.770298 9.799135 9.827937 9.856703 9.885433 9.914128 9.942787 9.971411 10.000000 10.028554 10.057073 10.085557 10.114007 10.142422 10.170803 10.199150 10.227463 10.255741 10.283986 10.312197 10.340375 10.368518 10.396629 10.424706 10.452750 10.480761 10.508740 10.536685 10.564598 10.592478 10.620326 10.648141 10.675924 10.703675 10.731394 10.759081 10.786737 10.814360 10.841952 10.869513 10.897042 10.924541 10.952007 10.979443 11.006848 11.034223 11.061566 11.088879 11.116161 11.143413 11.170635 11.197826 11.224987 11.252119 11.279220 11.306291 11.333333 11.360346 11.387328 11.414282 11.441206 11.468100 11.494966 11.521803 11.548610 11.575389 11.602139 11.628860 11.655553 11.682217 11.708853 11.735461 11.762040 11.788592 11.815115 11.841610 11.868078 11.894517 11.920929 11.947314 11.973671 12.000000 12.026302 12.052577 12.078825 12.105045 12.131239 12.157406 12.183546 12.209659 12.235745 12.261805 12.287838 12.313845 12.339826 12.365780 12.391709 12.417611 12.443487 12.469337 12.495161 12.520959 12.546732 12.572479 12.598200 12.623896 12.649567 12.675212 12.700832 12.726427 12.751997 12.777541 12.803061 12.828556 12.854026 12.879471 12.904892 12.930287 12.955659 12.981006 13.006328 13.031627 13.056901 13.082150 13.107376 13.132578 13.157755 13.182909 13.208039 13.233145 13.258228 13.283286 13.308322 13.333333 13.358322 13.383287 13.408228 13.433147 13.458042 13.482914 13.507763 13.532589 13.557392 13.582172 13.606930 13.631665 13.656377 13.681066 13.705733 13.730378 13.755000 13.779599 13.804177 13.828732 13.853265 13.877776 13.902264 13.926731 13.951176 13.975599 14.000000 14.024379 14.048737 14.073073 14.097387 14.121680 14.145952 14.170202 14.194430 14.218638 14.242824 14.266989 14.291132 14.315255 14.339357 14.363437 14.387497 14.411536 14.435554 14.459551 14.483528 14.507484 14.531419 14.555334 14.579229 14.603102 14.626956 14.650789 14.674602 14.698395 14.722167 14.745920 14.769652 14.793364 14.817056 14.840729 14.864381 14.888014 14.911627 14.935220 14.958794 14.982347 15.005882 15.029397 15.052892 15.076368 15.099824 15.123261 15.146679 15.170078 15.193457 15.216817 15.240159 15.263481 15.286784 15.310068 15.333333 15.356580 15.379807 15.403016 15.426206 15.449378 15.472530 15.495664 15.518780 15.541877 15.564956 15.588016 15.611058 15.634081 15.657087 15.680074 15.703042 15.725993 15.748925 15.771840 15.794736 15.817615 15.840475 15.863318 15.886143 15.908950 15.931739 15.954510 15.977264 16.000000 16.022718 16.045419 16.068103 16.090769 16.113417 16.136048 16.158662 16.181258 16.203837 16.226399 16.248944 16.271471 16.293981 16.316475 16.338951 16.361410 16.383852 16.406277 16.428686 16.451077 16.473452 16.495810 16.518151 16.540475 16.562783 16.585074 16.607349 16.629607 16.651848 16.674073 16.696282 16.718474 16.740650 16.762809 16.784952 16.807079 16.829189 16.851284 16.873362 16.895424 16.917470 16.939500 16.961514 16.983512 17.005494 17.027460 17.049410 17.071345 17.093263 17.115166 17.137053 17.158924 17.180780 17.202620 17.224444 17.246253 17.268046 17.289824 17.311586 17.333333 17.355065 17.376781 17.398482 17.420167 17.441837 17.463492 17.485132 17.506756 17.528365 17.549960 17.571539 17.593103 17.614652 17.636186 17.657705 17.679209 17.700698 17.722173 17.743632 17.765077 17.786507 17.807922 17.829322 17.850708 17.872079 17.893436 17.914778 17.936105 17.957418 17.978716 18.000000 18.021269 18.042524 18.063765 18.084991 18.106203 18.127401 18.148584 18.169753 18.190908 18.212048 18.233175 18.254287 18.275386 18.296470 18.317540 18.338596 18.359638 18.380666 18.401681 18.422681 18.443667 18.464640 18.485599 18.506544 18.527475 18.548393 18.569296 18.590186 18.611063 18.631926 18.652775 18.673610 18.694432 18.715241 18.736036 18.756817 18.777586 18.798340 18.819081 18.839809 18.860524 18.881225 18.901913 18.922588 18.943249 18.963897 18.984532 19.005154 19.025763 19.046359 19.066941 19.087510 19.108067 19.128610 19.149141 19.169658 19.190162 19.210654 19.231133 19.251598 19.272051 19.292491 19.312919 19.333333 19.353735 19.374124 19.394501 19.414864 19.435215 19.455554 19.475879 19.496193 19.516493 19.536781 19.557057 19.577320 19.597571 19.617809 19.638035 19.658248 19.678449 19.698638 19.718814 19.738978 19.759130 19.779269 19.799396 19.819511 19.839614 19.859705 19.879783 19.899850 19.919904 19.939946 19.959976 19.979994
