1 44 58 38 0 -29 -35 -19 0 4 -4 -13 -3 20 39 39 7 -33 -59 -49 -8 34 54 39 7 -19 -24 -12 -1 -1 -14 -21 -9 22 47 47 16 -31 -59 -53 -14 25 47 37 9 -13 -13 -4 4 -7 -24 -30 -15 18 49 54 24 -23 -55 -54 -20 18 36 28 8 -5 -5 7 8 -7 -31 -42 -23 16 53 58 29 -16 -52 -50 -23 9 27 19 2 -2 6 19 17 -5 -37 -51 -32 9 51 59 34 -11 -42 -44 -19 6 15 8 -3 0 16 32 24 -4 -41 -58 -38 5 47 59 36 -5 -32 -35 -16 4 4 -6 -11 0 24 42 36 1 -42 -60 -42 1 41 53 32 -2 -23 -20 -6 1 -6 -19 -21 -1 29 52 41 3 -40 -61 -43 -2 34 45 26 0 -11 -4 4 2 -14 -32 -34 -5 33 59 49 8 -35 -57 -42 -3 24 33 16 -1 -2 9 17 5 -20 -47 -43 -10 36 58 49 9 -33 -49 -34 -4 15 16 5 -1 7 25 28 11 -26 -54 -49 -12 35 59 47 11 -27 -39 -23 -3 8 -1 -13 -6 15 40 41 13 -29 -59 -52 -15 31 52 40 9 -17 -24 -8 0 -2 -16 -25 -10 24 51 49 13 -32 -58 -51 -14 25 42 30 6 -8 -6 6 5 -12 -32 -38 -14 27 57 55 17 -30 -54 -43 -11 20 28 15 2 2 14 20 12 -19 -47 -48 -14 32 60 52 14 -26 -45 -33 -7 11 9 0 -6 11 31 36 14 -26 -57 -53 -16 31 57 45 11 -21 -29 -15 -1 0 -12 -18 -9 20 47 45 16 -31 -61 -52 -11 28 45 33 5 -13 -10 1 4 -9 -30 -35 -9 27 57 52 13 -34 -57 -43 -8 24 27 16 -1 0 12 20 6 -22 -47 -44 -10 35 63 50 6 -31 -48 -30 -3 13 10 -3 -5 12 32 35 6 -34 -59 -47 -7 38 58 40 3 -26 -30 -13 1 -1 -13 -19 -3 27 48 41 5 -41 -62 -45 -2 35 44 25 -2 -13 -5 4 2 -18 -35 -30 -2 39 61 43 -1 -46 -56 -32 4 27 24 8 -4 3 19 20 -2 -32 -54 -36 5 48 62 37 -6 -39 -41 -19 3 9 1 -7 3 27 41 30 -9 -48 -58 -35 11 48 50 23 -11 -27 -17 -1 1 -11 -26 -19 10 44 56 31 -17 -55 -58 -25 16 39 34 10 -6 -4 8 9 -9 -33 -44 -23 21 55 59 24 -21 -50 -45 -12 14 18 8 -2 2 21 31 16 -20 -51 -52 -21 29 58 46 13 -22 -35 -21 -3 4 -6 -16 -9 19 44 45 12 -36 -63 -50 -9 33 48 31 0 -15 -9 2 5 -14 -33 -34 -5 33 60 47 1 -42 -56 -35 0 26 23 9 -4 4 21 21 -2 -34 -55 -40 4 47 60 35 -6 -38 -36 -17 5 5 -5 -10 2 27 44 29 -11 -52 -61 -31 14 48 45 18 -11 -20 -11 2 -2 -21 -33 -21 17 51 56 24 -23 -55 -52 -17 18 33 21 3 -3 7 19 12 -18 -45 -47 -14 33 60 51 13 -30 -46 -26 -2 10 4 -9 -4 16 37 37 5 -36 -61 -45 -3 40 53 31 -2 -20 -16 -4 4 -11 -26 -26 1 40 58 38 -8 -49 -58 -32 8 33 29 8 -6 3 15 14 -5 -37 -49 -28 18 54 59 26 -19 -44 -37 -11 9 9 -5 -9 7 33 41 18 -27 -59 -54 -18 29 52 41 7 -19 -20 -6 4 -5 -24 -29 -7 32 58 45 5 -41 -59 -40 0 30 31 12 -4 -1 14 17 -1 -34 -54 -39 6 49 63 35 -11 -41 -39 -15 6 8 -5 -9 6 33 42 26 -18 -57 -59 -26 23 53 44 14 -13 -19 -4 4 -5 -27 -36 -11 28 57 52 13 -36 -57 -42 -5 24 27 11 -3 3 19 23 3 -30 -53 -41 -1 46 62 37 -4 -36 -34 -13 2 3 -10 -15 3 35 48 31 -16 -56 -61 -27 18 46 40 11 -11 -12 3 9 -7 -32 -40 -17 27 58 56 14 -32 -53 -38 -6 20 22 6 -6 8 29 28 6 -37 -57 -46 1 46 56 33 -5 -31 -26 -8 5 -5 -21 -19 7 39 54 32 -16 -56 -58 -26 16 40 31 7 -8 -1 13 11 -14 -42 -46 -17 31 60 54 14 -30 -47 -30 -3 13 9 -8 -5 18 38 35 1 -40 -63 -43 2 45 51 27 -5 -21 -13 1 1 -16 -34 -24 11 50 58 29 -20 -55 -51 -16 18 30 14 1 -1 14 25 11 -23 -52 -52 -13 37 61 46 3 -30 -37 -17 3 4 -10 -18 -2 31 50 39 -5 -51 -60 -35 12 40 35 13 -8 -5 7 11 -8 -35 -47 -22 24 59 57 20 -29 -49 -34 -5 12 10 -4 -6 13 35 37 5 -36 -62 -45 1 43 53 29 -5 -24 -13 0 3 -16 -33 -28 8 47 59 29 -18 -54 -51 -18 17 27 14 -1 1 16 28 14 -25 -54 -51 -12 39 60 44 3 -29 -31 -13 2 1 -16 -19 -1 36 55 37 -12 -52 -61 -30 15 38 31 8 -5 0 16 11 -12 -41 -50 -18 30 61 53 13 -31 -44 -26 1 9 -1 -12 -4 22 45 37 0 -46 -62 -39 10 44 46 19 -7 -15 -2 9 -3 -29 -43 -22 19 57 58 19 -29 -52 -39 -5 18 16 -1 -5 10 32 35 5 -39 -61 -44 3 47 55 28 -9 -27 -16 2 1 -16 -32 -22 14 53 58 24 -24 -56 -48 -11 21 28 13 -3 0 21 27 7 -31 -58 -47 -1 46 60 36 -7 -31 -28 -6 3 -6 -22 -20 9 43 55 28 -24 -59 -54 -17 23 37 23 0 -5 8 21 7 -24 -50 -44 -5 43 61 40 -5 -38 -36 -13 5 3 -11 -15 6 37 52 26 -22 -57 -56 -18 24 45 31 4 -10 1 13 6 -17 -45 -41 -5 42 65 43 -5 -41 -45 -20 8 10 -2 -10 4 33 46 26 -20 -58 -58 -21 27 49 38 5 -15 -8 4 6 -14 -39 -37 -4 43 64 40 -7 -43 -49 -20 11 16 5 -7 2 28 41 21 -22 -59 -58 -18 30 51 39 5 -19 -14 1 2 -11 -35 -35 1 44 64 41 -9 -47 -51 -21 10 20 8 -5 0 25 38 17 -24 -56 -56 -14 36 56 38 2 -21 -18 -2 4 -13 -31 -28 4 43 62 36 -16 -54 -50 -19 15 25 11 -6 3 22 33 15 -27 -61 -51 -8 39 57 34 -2 -24 -20 -2 2 -13 -31 -26 10 49 61 29 -21 -57 -51 -13 19 29 11 -4 4 22 31 10 -33 -60 -45 -1 46 57 32 -9 -28 -19 1 2 -13 -32 -22 15 51 57 21 -29 -58 -47 -7 23 27 9 -4 5 26 27 1 -41 -59 -41 9 51 57 24 -15 -29 -17 1 0 -17 -31 -14 24 57 53 10 -38 -61 -42 0 29 24 6 -5 10 29 26 -7 -45 -60 -28 20 56 51 14 -19 -28 -13 5 -1 -22 -28 -6 33 59 46 -1 -46 -57 -30 8 27 21 1 -1 15 30 20 -18 -54 -57 -19 34 59 44 2 -27 -27 -6 6 -8 -28 -27 5 45 61 35 -17 -55 -52 -16 16 27 12 -4 2 22 31 11 -30 -60 -48 -1 44 58 30 -6 -25 -17 3 3 -18 -32 -22 17 55 57 21 -31 -56 -42 -7 25 21 1 -5 9 32 30 -1 -46 -61 -36 15 54 50 17 -18 -24 -7 7 -4 -29 -39 -9 34 61 49 2 -42 -54 -28 9 21 10 -6 -1 21 37 22 -19 -58 -58 -17 33 55 39 2 -19 -14 5 6 -20 -38 -34 6 50 62 31 -19 -49 -45 -12 15 14 -1 -6 10 37 40 10 -39 -64 -45 5 44 47 22 -11 -14 0 9 -2 -32 -46 -22 27 62 55 10 -33 -48 -27 2 12 1 -13 -1 27 48 33 -14 -56 -61 -24 26 47 31 5 -11 -2 14 8 -21 -48 -42 1 49 64 38 -11 -41 -36 -8 9 1 -15 -15 15 46 50 14 -38 -63 -47 -1 35 37 13 -7 -3 17 19 -6 -43 -54 -26 25 59 55 11 -29 -36 -17 4 1 -18 -23 -3 35 58 37 -14 -57 -58 -22 19 32 19 -1 -1 18 28 9 -30 -58 -48 -1 47 58 31 -12 -28 -16 2 2 -19 -32 -19 21 57 56 12 -38 -58 -35 2 25 17 -1 -4 17 39 27 -14 -54 -62 -24 28 55 41 3 -19 -13 4 7 -14 -41 -36 3 49 63 34 -16 -47 -42 -12 15 10 -7 -8 13 41 42 7 -42 -66 -42 9 43 41 12 -10 -6 10 14 -10 -44 -49 -16 34 65 48 1 -36 -38 -14 6 3 -12 -20 6 42 56 26 -26 -62 -51 -10 29 36 15 -5 0 19 24 -1 -40 -58 -34 17 56 54 16 -21 -30 -13 3 -3 -23 -30 -5 37 62 40 -8 -50 -55 -21 15 26 8 -6 3 26 38 13 -33 -64 -47 0 45 54 24 -9 -19 -4 9 -2 -31 -43 -19 27 61 53 7 -37 -49 -23 7 12 -2 -14 2 33 51 27 -20 -62 -57 -15 30 44 22 -3 -7 8 20 3 -33 -56 -34 17 58 58 21 -23 -38 -18 4 5 -16 -25 -8 33 61 41 -9 -54 -57 -22 19 31 15 -3 1 22 34 10 -33 -63 -48 2 50 57 25 -12 -25 -10 7 -1 -28 -41 -17 31 66 52 3 -42 -51 -23 7 17 0 -11 2 35 49 22 -27 -64 -56 -7 35 45 20 -6 -9 9 18 -1 -37 -53 -28 25 63 55 10 -31 -37 -16 5 1 -19 -23 1 40 60 34 -20 -58 -53 -14 23 30 10 -5 3 29 29 1 -45 -65 -39 15 54 50 15 -17 -20 -1 8 -8 -37 -37 -5 44 63 41 -12 -47 -43 -12 13 9 -9 -10 12 43 45 7 -43 -65 -42 9 40 36 8 -8 2 16 16 -14 -51 -50 -10 42 63 40 -4 -35 -28 -3 7 -10 -31 -21 19 57 58 15 -38 -61 -37 3 25 16 -4 -5 20 40 27 -21 -62 -60 -15 36 54 31 -3 -17 -4 11 5 -29 -48 -30 20 61 60 18 -32 -46 -24 4 7 -9 -20 0 38 56 34 -20 -60 -56 -14 26 34 15 -5 -1 21 29 -1 -42 -61 -35 19 57 50 12 -23 -22 -2 7 -8 -35 -38 1 47 65 35 -18 -51 -44 -8 15 10 -10 -9 17 47 42 1 -50 -64 -34 16 44 31 3 -8 4 21 12 -23 -54 -47 1 51 61 27 -15 -33 -18 4 3 -20 -32 -13 32 61 49 -2 -50 -56 -23 13 21 3 -9 3 33 42 14 -36 -68 -49 3 44 44 14 -11 -9 11 14 -11 -45 -50 -14 40 66 41 -6 -39 -31 -6 7 -6 -26 -20 19 54 55 12 -43 -60 -36 7 26 17 -3 -3 22 37 22 -25 -63 -56 -8 40 51 26 -7 -15 2 14 -3 -39 -50 -23 30 66 51 2 -35 -40 -13 8 2 -19 -20 9 48 57 21 -34 -63 -45 1 31 24 1 -6 15 32 26 -16 -57 -60 -16 36 57 33 -5 -19 -5 9 1 -29 -49 -27 24 63 56 10 -36 -44 -21 7 6 -14 -20 4 40 56 25 -30 -64 -49 -3 30 27 4 -6 9 32 27 -12 -55 -62 -21 33 59 37 -2 -21 -11 10 2 -25 -47 -31 22 61 58 13 -36 -46 -23 6 7 -10 -21 4 41 58 28 -28 -63 -49 -5 30 30 3 -8 9 31 28 -12 -55 -60 -22 32 57 38 -3 -22 -8 9 4 -28 -49 -30 21 64 60 14 -33 -44 -20 7 6 -14 -20 2 43 58 27 -30 -64 -50 -4 29 30 2 -4 10 34 28 -13 -57 -62 -20 34 55 34 -4 -21 -6 13 1 -31 -51 -29 25 64 58 9 -35 -42 -15 6 2 -19 -20 9 50 59 21 -33 -62 -44 3 31 19 -2 -6 17 39 27 -19 -58 -59 -14 39 54 25 -8 -16 1 14 -2 -39 -53 -24 31 66 50 3 -36 -35 -6 8 -4 -26 -23 14 57 57 14 -39 -60 -35 9 25 13 -7 -2 27 46 21 -28 -65 -52 -1 42 46 15 -10 -7 13 20 -9 -49 -54 -12 40 67 40 -7 -34 -22 3 5 -16 -35 -18 26 64 53 3 -48 -52 -22 13 16 -3 -13 7 40 49 12 -41 -69 -41 8 41 33 4 -9 7 26 15 -24 -61 -52 -1 51 58 26 -18 -28 -7 9 -4 -32 -42 -10 42 69 41 -11 -47 -39 -6 14 2 -20 -12 23 54 44 -4 -55 -62 -26 21 34 15 -6 0 26 35 3 -45 -66 -38 18 55 44 8 -17 -10 10 9 -22 -49 -40 9 58 63 24 -28 -43 -20 5 2 -21 -29 0 45 63 33 -25 -58 -47 -5 24 18 -5 -6 18 45 34 -14 -60 -62 -17 31 46 23 -8 -9 15 23 -2 -44 -58 -26 30 64 48 -2 -30 -22 2 7 -17 -42 -27 21 63 59 9 -41 -51 -22 10 10 -10 -18 8 45 55 19 -39 -66 -42 8 36 25 0 -6 16 36 21 -29 -65 -53 0 48 53 19 -13 -14 4 14 -11 -45 -49 -7 47 67 36 -15 -41 -26 3 7 -16 -32 -12 35 65 43 -10 -55 -52 -12 20 18 -4 -9 14 44 40 -4 -55 -66 -27 25 45 24 -4 -6 17 29 2 -41 -63 -33 25 60 48 6 -24 -16 6 8 -20 -44 -35 18 62 60 14 -35 -48 -19 6 8 -17 -23 6 48 60 20 -37 -63 -42 6 28 17 -7 -3 24 43 23 -29 -66 -54 -1 45 45 12 -12 -4 16 16 -18 -53 -53 -7 49 63 29 -18 -32 -12 8 0 -29 -41 -11 42 68 41 -16 -51 -39 -3 15 0 -20 -10 27 57 43 -12 -61 -58 -17 25 29 5 -9 8 35 35 -6 -56 -64 -25 31 56 31 -5 -12 4 21 1 -40 -59 -27 31 66 48 0 -32 -25 0 7 -16 -39 -23 23 65 56 5 -46 -51 -19 12 11 -13 -15 14 51 53 8 -49 -65 -34 15 34 17 -5 -2 26 40 10 -43 -69 -42 15 54 43 4 -16 -3 17 10 -27 -57 -39 14 61 59 15 -28 -31 -5 9 -7 -37 -34 9 57 65 21 -35 -55 -28 7 15 -8 -19 2 45 59 22 -36 -68 -43 5 32 22 -3 -3 22 41 21 -33 -69 -54 2 49 48 12 -14 -5 20 16 -19 -54 -50 2 54 63 23 -22 -30 -8 9 -4 -34 -38 2 51 68 28 -26 -50 -32 5 13 -8 -25 -4 40 61 31 -27 -64 -48 -2 29 20 -3 -7 21 46 28 -25 -66 -54 -4 44 46 13 -12 -3 22 18 -16 -58 -56 -4 50 61 27 -18 -27 -6 13 -5 -40 -44 -5 49 68 31 -22 -47 -26 3 7 -15 -29 -4 44 65 35 -26 -63 -47 -1 25 12 -12 -6 26 50 29 -27 -65 -56 -4 39 38 9 -10 7 29 22 -20 -64 -58 -5 49 56 19 -15 -18 6 14 -11 -47 -49 -3 51 65 31 -20 -41 -17 8 2 -26 -36 -1 49 68 32 -27 -57 -35 1 19 -2 -19 -4 35 58 30 -30 -66 -50 -1 33 23 -4 -6 18 42 24 -27 -67 -53 2 47 45 10 -13 0 20 17 -23 -57 -48 4 57 60 18 -20 -27 -2 13 -10 -42 -41 5 57 67 23 -29 -46 -20 8 4 -21 -29 6 53 62 22 -38 -61 -35 10 23 3 -15 1 38 54 19 -41 -68 -41 13 42 25 -3 -7 20 36 11 -40 -70 -42 17 56 43 3 -19 -3 19 11 -32 -59 -38 23 65 55 5 -31 -24 3 10 -17 -44 -29 22 68 57 4 -43 -45 -13 11 1 -21 -21 19 60 56 2 -52 -60 -21 20 23 -2 -15 10 47 46 -3 -58 -66 -24 28 42 17 -8 0 26 33 -6 -56 -64 -19 37 58 29 -10 -16 6 19 -4 -46 -57 -16 45 68 36 -13 -36 -13 8 1 -30 -42 -9 45 71 38 -22 -53 -32 2 13 -9 -26 -5 43 64 32 -28 -64 -44 1 25 11 -12 -5 32 51 26 -34 -69 -48 6 42 32 -1 -11 15 36 17 -35 -68 -47 10 56 45 4 -19 -3 23 9 -30 -59 -41 19 64 55 7 -31 -25 2 9 -17 -45 -30 25 68 56 2 -43 -42 -8 13 -5 -30 -21 24 64 53 -4 -54 -54 -13 20 14 -11 -13 20 54 44 -11 -61 -60 -14 30 31 4 -10 11 39 32 -19 -64 -59 -8 46 49 14 -13 -4 22 20 -18 -59 -55 0 55 60 18 -21 -21 5 13 -15 -50 -44 7 61 66 17 -32 -39 -9 11 -4 -35 -32 14 62 61 10 -44 -55 -19 12 9 -15 -22 17 56 54 1 -52 -63 -21 21 26 1 -13 11 45 43 -7 -61 -65 -19 32 43 11 -10 1 30 31 -14 -61 -63 -10 46 55 20 -16 -11 13 19 -16 -55 -53 -1 55 63 22 -25 -27 -1 13 -12 -43 -40 7 60 66 15 -36 -45 -12 12 -2 -29 -28 17 62 60 7 -49 -54 -17 17 12 -15 -18 17 57 52 -5 -59 -64 -16 26 28 -1 -12 13 45 38 -13 -63 -63 -8 38 42 8 -12 4 31 25 -22 -65 -58 -1 49 52 13 -18 -8 16 15 -22 -60 -47 10 59 60 11 -27 -24 3 11 -20 -48 -33 23 67 57 3 -41 -38 -2 12 -9 -36 -21 31 67 51 -9 -55 -48 -6 19 5 -21 -12 32 63 40 -23 -68 -51 -1 29 17 -11 -8 29 51 23 -33 -71 -49 7 42 29 -4 -9 18 39 13 -41 -71 -40 22 55 37 -4 -16 8 25 4 -43 -66 -27 36 66 41 -6 -29 -5 17 -1 -39 -54 -13 46 71 35 -19 -40 -16 10 1 -31 -41 -1 54 69 26 -33 -53 -25 12 11 -18 -27 10 56 60 13 -47 -61 -23 18 19 -6 -17 13 53 48 -4 -59 -65 -20 29 33 1 -10 12 44 36 -16 -66 -61 -6 42 45 6 -13 4 32 22 -26 -67 -52 11 55 49 6 -19 -5 22 11 -32 -62 -38 25 65 50 -2 -29 -17 10 8 -29 -53 -24 38 72 45 -13 -42 -24 7 8 -23 -40 -8 50 71 32 -29 -54 -28 10 13 -16 -29 4 54 63 17 -46 -63 -30 17 22 -6 -17 10 52 51 -1 -58 -65 -20 28 30 2 -15 12 47 36 -17 -67 -61 -5 42 41 6 -13 6 35 24 -31 -69 -51 10 55 47 3 -18 1 23 11 -38 -64 -35 30 67 45 -5 -29 -8 15 3 -36 -55 -18 47 71 37 -19 -39 -16 13 0 -35 -43 -1 58 71 24 -34 -50 -16 14 3 -28 -30 15 64 62 5 -50 -56 -15 17 9 -19 -16 24 62 47 -15 -66 -56 -5 29 17 -12 -9 27 55 29 -34 -71 -48 7 41 22 -10 -6 27 44 11 -49 -71 -33 28 51 26 -9 -8 22 32 -5 -58 -67 -14 45 58 21 -16 -12 17 20 -18 -60 -53 4 60 62 11 -26 -21 9 15 -24 -55 -36 25 70 54 0 -39 -26 5 9 -23 -43 -19 41 71 39 -20 -51 -29 8 9 -21 -34 1 54 69 23 -41 -59 -25 14 11 -15 -22 12 59 55 -1 -57 -59 -14 25 20 -11 -13 24 56 40 -23 -68 -54 -1 37 23 -9 -9 27 50 20 -44 -73 -40 17 47 24 -9 -7 27 38 -1 -58 -71 -22 40 55 22 -15 -8 23 26 -17 -61 -57 1 57 58 13 -24 -11 17 15 -28 -61 -38 26 68 52 -4 -34 -16 12 7 -33 -56 -18 46 73 36 -22 -42 -16 11 1 -35 -41 5 61 71 15 -41 -47 -12 15 0 -32 -27 25 68 55 -7 -57 -49 -5 18 1 -26 -11 37 65 34 -31 -67 -41 8 28 2 -18 2 45 57 10 -52 -69 -26 27 34 3 -17 11 50 42 -13 -66 -61 -8 41 35 -1 -12 15 44 23 -37 -74 -44 18 54 33 -7 -13 17 33 2 -54 -69 -23 40 60 25 -16 -16 18 24 -16 -61 -55 3 60 60 12 -24 -16 15 11 -30 -62 -35 30 70 48 -8 -36 -16 15 3 -37 -53 -10 54 71 28 -29 -42 -11 15 -5 -41 -38 15 68 61 4 -47 -43 -5 15 -8 -36 -19 37 72 44 -23 -56 -36 5 18 -11 -30 1 50 65 18 -49 -63 -25 19 21 -12 -19 19 59 49 -10 -65 -57 -3 31 19 -12 -12 29 55 26 -39 -72 -40 16 41 16 -13 -1 39 48 -1 -62 -70 -18 39 44 8 -15 5 38 29 -24 -70 -54 10 53 40 -1 -16 10 36 7 -48 -70 -29 39 62 29 -14 -16 14 25 -12 -59 -59 0 59 60 13 -26 -14 18 14 -28 -63 -36 29 72 48 -9 -36 -11 16 3 -44 -54 -8 54 72 23 -30 -37 -5 14 -11 -47 -36 23 71 59 -4 -47 -36 6 11 -21 -41 -12 46 75 37 -31 -56 -25 15 8 -26 -30 11 63 61 3 -54 -53 -10 21 2 -25 -16 35 67 38 -28 -64 -43 9 24 -3 -23 4 52 58 7 -53 -65 -22 26 25 -10 -17 20 57 42 -25 -72 -53 5 39 18 -13 -7 35 54 12 -54 -75 -28 30 42 8 -15 6 43 37 -19 -72 -60 2 48 38 0 -15 17 41 13 -47 -73 -35 33 58 24 -12 -11 25 31 -14 -66 -63 0 54 54 7 -21 -1 28 14 -39 -70 -36 34 67 37 -14 -23 7 22 -8 -57 -59 1 59 64 12 -29 -19 14 14 -27 -60 -32 32 72 44 -14 -36 -11 16 -1 -45 -51 -1 61 68 16 -37 -36 1 14 -16 -50 -28 33 75 50 -14 -50 -27 10 8 -30 -44 0 59 71 18 -43 -50 -9 15 -3 -35 -26 30 74 50 -19 -58 -38 9 17 -16 -33 0 56 68 17 -48 -61 -17 21 10 -22 -20 27 70 45 -22 -66 -46 6 26 0 -25 -1 52 63 12 -54 -67 -22 25 22 -11 -19 24 63 40 -26 -73 -51 10 36 13 -16 -1 43 57 7 -58 -70 -21 32 35 -1 -16 16 53 36 -31 -74 -52 13 46 21 -13 -6 35 47 0 -61 -69 -19 40 44 4 -17 10 45 28 -35 -75 -47 20 55 29 -12 -9 26 39 -3 -63 -69 -11 48 51 9 -20 0 33 20 -37 -72 -40 27 64 34 -13 -16 17 29 -10 -61 -62 -2 59 57 7 -25 -6 26 12 -40 -69 -34 38 68 34 -18 -24 9 23 -12 -60 -55 8 66 59 4 -31 -14 19 9 -38 -62 -23 45 74 32 -23 -32 4 18 -13 -56 -45 19 73 58 -2 -39 -19 15 7 -34 -55 -14 56 74 24 -33 -39 -2 17 -15 -49 -37 28 76 50 -12 -47 -23 12 7 -35 -46 1 61 70 13 -41 -42 -4 17 -16 -44 -24 39 77 42 -26 -55 -24 15 7 -31 -37 12 68 65 2 -53 -45 0 18 -12 -40 -10 47 75 31 -39 -61 -21 17 8 -28 -29 23 71 55 -13 -62 -44 4 21 -11 -33 -3 57 69 17 -53 -62 -15 25 9 -26 -20 31 69 44 -32 -69 -38 14 24 -9 -26 11 60 59 -4 -63 -58 -5 29 10 -23 -11 42 68 25 -47 -71 -31 23 26 -11 -19 18 63 46 -21 -71 -54 7 36 8 -21 -2 47 59 6 -60 -70 -16 33 26 -11 -15 27 60 31 -42 -77 -41 21 39 5 -21 7 52 47 -14 -73 -63 0 42 24 -13 -10 35 56 11 -56 -74 -23 33 39 -1 -17 17 52 34 -34 -77 -47 18 47 18 -19 -4 40 46 -9 -69 -67 -5 46 34 -7 -13 25 51 16 -53 -79 -31 35 49 9 -18 7 44 33 -30 -77 -52 15 54 28 -15 -9 33 44 -5 -67 -68 -6 51 43 -1 -17 15 44 16 -51 -76 -32 37 55 15 -17 -1 38 31 -30 -75 -53 19 59 33 -13 -14 25 39 -4 -66 -69 -5 54 50 1 -21 10 40 15 -49 -74 -31 39 59 20 -21 -6 31 29 -29 -76 -50 20 62 37 -12 -17 20 34 -5 -64 -66 -4 59 52 3 -23 4 35 9 -51 -73 -24 46 62 19 -21 -9 26 25 -31 -73 -48 27 66 39 -12 -20 17 32 -11 -65 -63 4 62 52 0 -26 4 32 7 -52 -74 -20 50 65 17 -24 -10 28 20 -37 -72 -40 33 69 35 -17 -20 15 29 -15 -68 -57 13 68 49 -8 -27 7 34 0 -57 -69 -9 57 61 9 -25 -7 28 15 -43 -71 -28 45 69 27 -24 -18 21 25 -25 -71 -48 27 70 43 -11 -27 7 29 -8 -63 -60 4 65 57 1 -30 -1 30 5 -51 -71 -17 53 69 17 -27 -12 24 19 -34 -73 -37 39 71 33 -22 -24 18 28 -19 -68 -52 21 69 47 -10 -28 5 29 -4 -60 -64 0 64 59 3 -29 -5 26 11 -46 -71 -20 52 70 17 -25 -15 24 21 -33 -71 -39 38 72 33 -19 -23 15 27 -17 -69 -54 19 72 48 -11 -29 5 32 -5 -60 -63 0 65 59 3 -29 -5 31 9 -48 -71 -19 55 66 15 -27 -12 28 20 -37 -73 -36 39 71 32 -22 -19 22 30 -23 -72 -51 24 70 44 -13 -25 12 31 -10 -65 -62 8 65 54 -1 -28 2 34 4 -56 -68 -13 59 61 9 -27 -4 31 16 -44 -74 -30 46 67 19 -25 -12 28 26 -33 -74 -44 33 68 32 -17 -19 22 30 -17 -71 -58 15 67 43 -9 -24 14 37 -5 -65 -67 -1 60 51 -2 -24 9 38 7 -56 -74 -16 53 59 7 -23 2 37 18 -47 -79 -33 42 62 18 -22 -7 36 30 -33 -78 -47 29 63 27 -18 -12 31 34 -19 -77 -57 15 63 36 -13 -16 26 40 -10 -69 -66 1 58 44 -10 -19 19 46 3 -64 -74 -12 52 51 -2 -20 14 47 16 -53 -80 -26 43 53 7 -23 8 45 27 -42 -81 -40 34 54 14 -21 4 46 37 -31 -79 -51 20 55 19 -19 -3 44 45 -19 -76 -61 10 52 26 -16 -7 40 53 -6 -71 -68 -2 49 30 -15 -13 35 56 7 -62 -76 -13 42 36 -10 -17 29 60 18 -56 -79 -25 38 35 -7 -21 24 63 29 -45 -78 -33 32 37 -4 -22 16 63 39 -36 -79 -43 24 38 -2 -24 11 62 50 -24 -77 -51 13 38 3 -27 6 59 57 -13 -74 -57 4 35 5 -28 -2 57 64 -2 -66 -62 0 35 6 -29 -7 52 69 10 -60 -67 -6 32 8 -30 -15 49 73 21 -53 -68 -16 27 10 -31 -21 44 77 31 -47 -69 -20 25 11 -32 -26 39 80 40 -37 -68 -25 23 11 -32 -32 31 80 49 -29 -63 -28 20 11 -32 -37 22 80 55 -19 -64 -32 16 13 -34 -43 15 76 64 -11 -58 -32 17 11 -36 -49 7 72 67 -5 -57 -32 13 14 -34 -52 -1 71 74 6 -50 -34 16 16 -33 -56 -8 67 74 12 -45 -34 12 18 -33 -63 -14 60 78 18 -39 -31 14 19 -33 -67 -21 55 77 25 -34 -31 17 21 -32 -69 -29 49 77 28 -31 -27 18 23 -29 -71 -36 44 77 32 -26 -26 19 25 -28 -75 -44 37 75 34 -22 -23 21 31 -26 -77 -49 32 71 35 -22 -21 24 32 -23 -77 -55 24 70 35 -18 -17 29 38 -21 -78 -61 19 66 33 -17 -14 31 44 -16 -76 -62 12 59 33 -18 -13 34 48 -12 -77 -66 8 56 31 -19 -12 38 52 -8 -75 -69 4 53 27 -19 -10 41 57 -3 -75 -70 2 48 22 -22 -11 46 62 1 -71 -69 -2 43 17 -24 -9 50 67 5 -69 -67 -4 38 15 -26 -11 51 71 9 -65 -65 -7 34 7 -32 -12 52 74 12 -61 -66 -6 31 2 -35 -11 52 79 17 -58 -63 -3 27 -4 -43 -16 54 78 19 -54 -56 -1 26 -10 -46 -16 56 82 21 -48 -50 0 24 -15 -52 -18 57 81 24 -46 -48 4 22 -20 -61 -20 57 83 24 -44 -38 8 23 -28 -66 -24 55 81 24 -40 -32 14 20 -32 -67 -25 54 80 22 -37 -26 21 22 -38 -73 -25 56 74 21 -33 -17 28 22 -40 -76 -28 52 70 16 -29 -9 34 21 -47 -80 -30 51 66 13 -28 -2 42 23 -50 -82 -29 50 60 7 -27 8 51 22 -53 -84 -29 46 52 0 -23 16 56 24 -55 -83 -26 41 45 -7 -23 25 63 24 -56 -83 -25 42 35 -13 -22 33 70 23 -58 -79 -18 40 25 -20 -20 39 72 23 -60 -74 -15 33 15 -31 -19 46 78 20 -58 -68 -9 31 4 -37 -15 52 80 20 -57 -60 -2 28 -8 -45 -15 60 79 17 -56 -52 3 24 -17 -54 -14 63 81 12 -51 -44 11 21 -29 -58 -10 67 79 9 -49 -33 20 15 -40 -65 -6 71 73 6 -45 -20 26 11 -50 -69 -5 73 67 -1 -38 -6 34 6 -59 -69 1 69 58 -6 -33 7 39 -1 -68 -73 4 67 50 -9 -27 22 44 -4 -76 -68 8 63 40 -17 -16 33 49 -12 -79 -66 13 60 25 -22 -9 47 51 -19 -83 -59 18 53 14 -27 4 60 53 -24 -83 -50 22 42 -2 -30 12 69 53 -31 -81 -42 25 32 -17 -33 23 76 49 -35 -76 -32 26 19 -30 -33 33 84 45 -40 -69 -17 27 6 -44 -32 43 86 36 -42 -58 -7 27 -9 -54 -27 51 85 28 -45 -46 5 25 -26 -65 -23 59 82 18 -44 -33 20 18 -41 -71 -18 66 75 9 -40 -16 31 15 -54 -76 -10 66 66 0 -33 2 39 4 -67 -73 0 67 51 -10 -28 20 48 -4 -77 -72 8 64 37 -18 -16 38 50 -14 -82 -63 16 57 21 -27 -1 54 51 -25 -85 -53 23 46 0 -30 11 67 48 -37 -83 -41 29 32 -17 -31 26 76 44 -44 -79 -27 30 18 -33 -29 40 84 33 -50 -67 -11 30 0 -45 -23 54 85 24 -52 -53 6 27 -21 -58 -15 67 80 10 -53 -36 18 17 -42 -66 -4 73 73 0 -47 -13 30 6 -60 -68 8 78 59 -14 -38 5 36 -7 -73 -63 21 76 44 -21 -25 27 40 -22 -82 -53 32 68 24 -28 -8 47 38 -40 -88 -45 38 56 4 -28 10 61 32 -53 -88 -30 42 38 -13 -24 35 71 22 -64 -79 -13 43 19 -32 -14 53 76 10 -68 -66 3 35 -6 -43 -5 69 73 -6 -71 -47 19 24 -28 -49 13 83 65 -20 -64 -25 25 6 -49 -48 28 89 52 -31 -51 -2 30 -12 -65 -43 44 86 34 -37 -35 18 28 -34 -78 -29 57 79 15 -39 -10 38 18 -54 -82 -15 65 61 -3 -30 17 52 5 -73 -79 1 65 39 -19 -17 41 54 -12 -84 -67 15 57 15 -29 -1 61 52 -29 -87 -50 29 40 -10 -30 21 75 43 -43 -81 -26 35 20 -35 -26 46 86 30 -56 -69 -4 32 -6 -51 -16 63 82 11 -60 -47 15 21 -32 -59 2 78 73 -7 -57 -20 26 6 -59 -59 22 85 55 -23 -42 7 35 -17 -77 -50 38 83 32 -33 -21 34 32 -40 -85 -35 54 69 8 -31 6 53 18 -62 -87 -15 59 46 -15 -23 34 63 2 -79 -75 6 53 17 -33 -5 61 64 -20 -86 -55 24 39 -12 -35 18 80 52 -38 -79 -28 33 17 -39 -31 46 89 33 -51 -63 -5 29 -13 -57 -18 64 85 11 -56 -39 21 20 -42 -66 2 80 69 -9 -47 -8 36 1 -69 -62 24 84 45 -26 -31 23 37 -28 -84 -47 43 74 17 -35 -3 51 29 -53 -90 -26 54 53 -8 -26 29 66 10 -74 -80 -1 54 21 -29 -9 59 64 -13 -86 -59 22 40 -11 -39 16 80 55 -37 -81 -28 32 17 -40 -32 44 90 35 -53 -61 0 30 -17 -59 -18 69 85 8 -56 -36 24 16 -49 -68 6 83 65 -16 -47 1 38 -10 -74 -59 33 82 35 -33 -25 33 36 -38 -89 -38 51 66 5 -32 10 55 22 -65 -85 -12 57 40 -22 -19 44 66 -4 -82 -67 14 50 5 -36 6 73 57 -33 -87 -41 32 29 -31 -36 36 87 39 -52 -70 -7 36 -7 -56 -20 68 86 10 -62 -42 20 21 -43 -64 8 85 68 -18 -52 -5 35 -7 -74 -55 35 87 35 -34 -26 31 34 -41 -86 -33 57 71 2 -36 9 57 15 -70 -86 -4 66 36 -26 -20 46 61 -15 -87 -63 22 51 -2 -36 12 76 52 -43 -86 -30 37 21 -36 -29 49 87 26 -66 -65 4 34 -16 -56 -8 79 77 -8 -64 -31 28 13 -53 -58 27 91 51 -33 -50 10 34 -24 -82 -39 54 84 17 -43 -14 41 20 -59 -83 -8 71 56 -14 -28 27 55 -9 -86 -68 20 66 16 -33 1 64 48 -44 -91 -37 41 38 -21 -30 39 82 24 -68 -76 1 42 -3 -48 -8 76 78 -10 -77 -40 27 18 -43 -51 28 93 52 -37 -59 1 34 -19 -72 -32 63 87 15 -48 -22 34 17 -62 -77 -1 78 58 -18 -35 23 49 -16 -88 -62 33 72 17 -34 -2 60 38 -53 -91 -28 53 43 -23 -27 43 76 8 -79 -73 10 46 -2 -45 5 79 68 -29 -81 -32 33 17 -45 -40 43 94 35 -54 -59 8 31 -26 -69 -14 76 80 -2 -56 -15 36 6 -65 -67 25 88 46 -32 -33 29 40 -35 -93 -42 54 72 3 -36 10 61 16 -74 -87 -1 65 34 -30 -15 58 64 -21 -90 -56 32 46 -15 -36 27 86 43 -57 -82 -12 41 4 -52 -20 70 87 2 -71 -44 24 21 -47 -61 20 92 59 -32 -54 4 36 -20 -81 -40 59 88 14 -45 -15 42 20 -65 -84 -2 76 53 -22 -27 35 53 -20 -92 -58 36 64 3 -36 13 73 36 -61 -89 -15 51 22 -37 -17 62 83 -3 -84 -56 22 34 -29 -50 23 90 53 -42 -70 -9 36 -8 -67 -28 66 92 11 -57 -29 33 17 -60 -73 11 87 57 -27 -42 25 43 -25 -91 -49 50 76 7 -39 8 62 22 -71 -90 -5 62 33 -31 -15 59 68 -21 -92 -54 33 41 -22 -39 31 89 39 -60 -77 -2 42 -6 -54 -12 76 83 -7 -72 -32 31 14 -59 -58 32 97 45 -40 -43 20 34 -37 -87 -26 71 77 -4 -43 9 51 1 -83 -76 19 78 30 -36 -10 58 48 -46 -96 -35 51 44 -24 -29 44 79 8 -80 -71 13 46 -11 -49 11 88 64 -35 -78 -21 37 4 -60 -35 59 95 19 -61 -40 28 22 -52 -74 11 91 62 -25 -45 18 44 -23 -90 -49 54 79 7 -41 6 59 20 -74 -87 1 70 31 -35 -12 60 63 -28 -96 -46 38 42 -25 -36 40 90 27 -70 -74 7 40 -15 -58 0 87 75 -23 -72 -19 39 1 -68 -48 52 96 24 -52 -34 33 24 -54 -84 0 82 62 -23 -37 29 53 -23 -96 -54 45 69 5 -40 15 72 27 -73 -89 -3 60 22 -41 -9 71 70 -26 -90 -43 37 29 -40 -40 47 96 29 -65 -62 16 36 -31 -69 3 90 73 -24 -59 -2 42 -13 -82 -50 54 89 17 -46 -11 50 21 -69 -86 2 78 43 -32 -22 51 58 -33 -100 -48 47 51 -20 -35 39 86 20 -79 -78 10 46 -9 -54 6 89 67 -35 -82 -17 42 1 -63 -37 66 95 14 -63 -33 33 19 -61 -75 18 94 53 -33 -37 33 44 -38 -96 -34 63 68 -9 -37 27 69 1 -89 -78 20 64 4 -43 7 80 51 -55 -92 -20 49 15 -48 -21 69 88 -5 -82 -42 33 20 -50 -58 37 98 42 -50 -50 23 34 -43 -85 -11 82 73 -17 -48 14 53 -13 -94 -60 43 80 9 -41 8 69 27 -72 -91 -2 65 21 -41 -8 73 69 -31 -97 -38 42 28 -42 -39 55 100 21 -72 -56 23 31 -43 -67 16 98 61 -38 -60 15 43 -29 -88 -32 72 81 -2 -49 8 56 0 -89 -76 29 79 19 -41 -1 70 43 -63 -97 -13 62 27 -41 -21 67 77 -20 -91 -49 37 29 -43 -46 49 100 28 -67 -57 20 35 -41 -73 6 96 66 -31 -55 14 45 -29 -91 -41 67 80 -1 -46 9 61 5 -89 -80 23 75 16 -40 1 75 47 -60 -96 -18 58 22 -44 -17 73 83 -17 -90 -43 38 23 -54 -50 50 102 27 -63 -51 27 29 -50 -79 7 96 64 -31 -48 25 47 -34 -97 -39 66 75 -9 -42 24 70 1 -93 -74 27 69 2 -45 14 83 43 -66 -91 -4 53 5 -55 -12 83 81 -23 -84 -26 43 8 -67 -47 59 101 16 -63 -33 41 21 -70 -80 20 97 47 -40 -32 46 44 -51 -101 -25 69 55 -25 -33 47 74 -14 -102 -60 38 52 -21 -45 37 95 27 -77 -75 13 44 -24 -63 9 98 68 -39 -72 2 44 -20 -84 -31 76 88 -6 -57 -1 54 -2 -91 -69 41 87 17 -46 0 69 32 -76 -94 0 69 23 -45 -10 77 67 -41 -98 -30 52 21 -51 -30 68 95 0 -82 -42 36 22 -60 -62 41 104 37 -55 -43 36 33 -59 -89 1 90 57 -33 -35 41 53 -39 -104 -40 63 60 -24 -36 44 83 -3 -96 -66 31 51 -22 -50 32 100 40 -70 -76 12 44 -27 -71 4 99 71 -35 -69 6 46 -23 -91 -35 75 87 -7 -52 11 62 -5 -95 -69 41 80 8 -46 12 80 29 -81 -92 6 64 8 -52 1 89 66 -49 -92 -16 50 3 -67 -25 81 91 -10 -76 -21 44 2 -78 -59 56 101 19 -56 -17 54 20 -79 -90 18 90 32 -44 -12 67 49 -62 -104 -18 64 31 -45 -18 74 80 -27 -97 -38 47 23 -54 -42 63 102 12 -80 -43 39 22 -67 -71 39 104 39 -52 -35 45 36 -61 -97 -1 89 51 -37 -28 56 58 -44 -107 -34 63 48 -36 -30 61 88 -10 -98 -54 39 36 -45 -47 49 105 24 -74 -55 33 30 -55 -76 23 104 52 -50 -45 36 42 -52 -101 -15 84 60 -30 -36 46 65 -34 -108 -46 60 54 -30 -36 53 90 -2 -99 -61 37 43 -40 -53 44 108 32 -72 -61 28 38 -50 -78 18 104 57 -46 -48 34 44 -50 -100 -17 87 63 -29 -39 45 66 -32 -110 -47 59 53 -28 -38 52 92 0 -99 -63 37 42 -42 -54 42 107 33 -75 -61 29 37 -53 -79 20 105 53 -48 -47 37 44 -56 -101 -12 87 61 -34 -36 52 66 -37 -109 -42 62 49 -34 -36 60 91 -7 -100 -54 42 38 -51 -54 54 109 24 -77 -51 38 31 -63 -79 30 106 45 -52 -37 46 39 -65 -100 0 89 50 -39 -27 63 62 -51 -109 -29 67 36 -44 -27 74 89 -21 -100 -40 47 24 -61 -45 67 106 8 -80 -36 45 17 -76 -70 45 106 27 -60 -20 59 27 -82 -95 17 90 29 -50 -8 76 50 -68 -103 -6 68 17 -56 -11 90 78 -43 -97 -17 53 -1 -77 -27 86 95 -14 -77 -10 54 -6 -95 -53 69 95 1 -58 7 69 4 -100 -79 43 79 -1 -51 19 89 27 -90 -91 21 62 -15 -61 20 105 53 -67 -79 14 49 -33 -84 3 104 72 -42 -62 24 50 -40 -103 -23 87 72 -28 -47 42 68 -33 -112 -46 65 58 -31 -39 58 92 -11 -102 -55 46 38 -51 -53 58 109 18 -82 -47 43 26 -69 -74 44 111 32 -61 -31 54 30 -79 -97 19 97 29 -51 -11 76 47 -72 -106 -2 74 16 -58 -7 93 70 -52 -98 -9 58 -5 -77 -16 98 89 -30 -78 0 55 -18 -98 -39 84 89 -15 -59 21 69 -16 -112 -60 59 76 -19 -47 38 93 1 -106 -71 41 53 -36 -55 46 112 25 -84 -61 39 37 -59 -75 38 114 39 -63 -41 49 34 -75 -95 18 100 40 -51 -19 70 48 -72 -106 -2 80 24 -56 -6 93 69 -55 -101 -9 59 -1 -76 -12 99 87 -35 -81 2 56 -20 -98 -31 92 89 -22 -59 25 68 -24 -113 -50 70 72 -26 -46 47 88 -14 -109 -60 51 50 -43 -50 59 108 8 -93 -51 46 27 -69 -67 58 113 22 -71 -26 57 18 -89 -86 40 103 18 -57 -2 81 31 -92 -96 22 78 1 -58 15 103 47 -80 -91 17 59 -26 -78 15 114 63 -63 -70 26 47 -51 -99 1 108 64 -48 -44 51 56 -59 -112 -14 90 46 -48 -25 77 72 -53 -113 -20 67 19 -65 -21 95 89 -38 -96 -11 57 -7 -91 -31 94 94 -24 -69 12 63 -23 -111 -50 80 83 -25 -51 44 82 -21 -118 -57 59 55 -42 -43 64 103 -6 -105 -49 53 26 -69 -53 70 112 3 -82 -24 58 9 -96 -70 62 103 5 -62 6 79 7 -107 -82 46 78 -13 -57 34 104 19 -101 -78 37 55 -44 -65 44 118 29 -83 -56 44 33 -72 -84 40 115 31 -65 -22 67 29 -92 -99 29 95 15 -60 5 93 39 -90 -97 21 70 -14 -67 22 114 51 -79 -79 28 52 -50 -87 21 118 53 -63 -48 51 42 -70 -104 12 104 39 -57 -16 81 52 -79 -110 5 80 7 -64 3 104 64 -68 -96 11 60 -27 -86 7 116 69 -58 -65 34 50 -56 -105 1 105 56 -50 -34 68 56 -70 -117 -7 87 26 -61 -10 96 69 -65 -106 -1 66 -10 -82 -4 112 77 -55 -79 21 56 -43 -104 -7 109 67 -49 -46 58 60 -60 -118 -13 92 40 -55 -19 88 74 -62 -112 -11 71 2 -77 -9 109 81 -53 -89 11 59 -33 -100 -10 111 77 -47 -55 46 60 -57 -117 -15 95 49 -54 -27 82 72 -61 -116 -11 75 9 -74 -9 108 79 -56 -93 8 63 -28 -99 -7 112 76 -49 -61 43 59 -56 -115 -12 100 53 -53 -27 81 67 -66 -117 -8 77 13 -69 -9 108 75 -63 -96 12 62 -30 -94 1 117 72 -56 -61 43 54 -62 -112 -1 106 48 -56 -25 81 62 -77 -114 1 81 8 -69 0 108 68 -74 -95 17 61 -35 -91 14 121 63 -66 -57 46 48 -70 -109 13 110 41 -60 -17 84 49 -87 -109 16 85 1 -68 14 113 52 -85 -90 29 59 -44 -86 29 127 46 -75 -50 56 38 -83 -101 33 114 24 -65 -5 88 34 -100 -99 35 85 -15 -68 33 115 32 -100 -75 43 49 -59 -74 50 125 25 -85 -36 64 23 -97 -85 60 111 4 -69 12 91 7 -118 -81 56 76 -32 -58 54 114 2 -112 -56 59 32 -74 -60 77 118 -4 -92 -12 70 -2 -111 -61 82 99 -21 -64 37 88 -21 -125 -52 77 58 -51 -44 79 101 -31 -115 -29 70 10 -88 -34 104 101 -36 -86 13 71 -33 -117 -26 105 75 -48 -49 63 75 -59 -125 -17 89 30 -69 -17 102 78 -68 -108 7 71 -23 -92 2 122 67 -65 -69 43 51 -68 -110 16 117 41 -65 -20 85 45 -94 -111 25 90 -7 -71 22 120 39 -99 -84 41 53 -60 -80 51 129 27 -86 -35 66 22 -102 -86 61 110 -4 -71 21 96 2 -124 -76 65 69 -45 -55 68 114 -12 -115 -40 67 19 -90 -48 95 110 -24 -88 11 75 -23 -120 -41 98 79 -44 -52 65 83 -52 -129 -23 86 25 -74 -18 109 86 -65 -106 10 68 -30 -102 5 125 68 -70 -62 56 53 -78 -115 17 115 29 -71 -7 99 41 -103 -103 35 80 -25 -74 39 128 30 -103 -67 55 37 -81 -80 68 123 7 -86 -7 78 2 -120 -72 77 93 -28 -61 53 105 -23 -127 -46 76 40 -71 -41 98 107 -39 -106 -4 72 -20 -110 -23 116 85 -53 -62 52 69 -66 -127 -3 106 37 -69 -13 103 63 -90 -112 20 78 -26 -86 25 132 47 -91 -66 56 43 -84 -95 52 125 16 -81 -2 89 12 -121 -85 64 88 -33 -64 57 115 -12 -125 -51 72 30 -83 -46 100 112 -34 -98 5 77 -27 -122 -27 112 81 -55 -53 70 75 -67 -130 -5 98 21 -77 -3 116 66 -90 -105 31 68 -48 -93 35 136 40 -88 -47 72 32 -103 -96 58 115 -2 -75 24 106 2 -129 -75 70 64 -58 -57 81 117 -24 -119 -23 75 2 -105 -36 111 99 -46 -77 41 73 -56 -130 -13 111 48 -70 -23 99 67 -90 -119 19 85 -20 -87 27 134 46 -98 -69 57 43 -88 -92 62 128 10 -85 1 90 3 -129 -77 79 84 -42 -61 71 112 -29 -130 -34 80 18 -90 -29 114 101 -55 -95 26 72 -49 -122 -1 125 57 -73 -34 89 56 -99 -118 31 97 -13 -80 29 126 30 -113 -75 60 48 -79 -77 77 131 -4 -98 -7 84 -7 -128 -60 97 90 -45 -58 69 96 -50 -138 -22 92 21 -87 -13 121 83 -79 -100 34 66 -57 -110 27 137 42 -84 -32 86 33 -112 -104 55 104 -19 -75 44 119 -2 -131 -61 75 41 -82 -54 101 119 -36 -106 7 78 -29 -127 -23 122 75 -64 -51 80 69 -85 -129 17 104 2 -83 16 130 43 -109 -88 55 55 -75 -83 70 136 3 -99 -10 87 -2 -127 -65 95 94 -45 -64 71 99 -52 -137 -22 96 18 -90 -12 128 82 -82 -99 37 66 -66 -110 33 136 36 -88 -21 93 25 -121 -96 68 99 -33 -73 58 119 -17 -134 -46 83 26 -96 -41 116 108 -55 -97 27 76 -51 -129 1 129 51 -77 -29 96 53 -108 -118 40 93 -27 -82 47 135 14 -121 -59 74 30 -102 -68 100 120 -30 -92 26 90 -40 -140 -27 115 59 -73 -33 103 76 -90 -124 23 88 -30 -94 33 140 39 -108 -57 73 35 -108 -88 83 123 -17 -85 33 102 -26 -144 -47 98 55 -76 -38 110 96 -72 -122 15 83 -36 -111 20 143 53 -92 -50 81 40 -113 -105 66 116 -17 -81 41 119 -11 -139 -57 85 45 -84 -43 113 112 -56 -113 21 82 -47 -124 6 139 56 -84 -35 93 48 -113 -113 53 104 -25 -80 51 133 -1 -133 -52 81 26 -103 -52 115 115 -51 -96 37 83 -57 -137 -1 129 46 -84 -19 111 53 -116 -111 49 88 -46 -84 61 141 4 -122 -36 84 10 -121 -57 114 107 -52 -78 61 86 -67 -142 -3 114 23 -89 -5 131 56 -113 -100 56 65 -73 -92 73 143 -1 -108 -9 93 -9 -137 -56 109 87 -62 -57 89 91 -75 -140 8 100 -9 -100 16 145 51 -109 -74 72 47 -102 -94 81 132 -15 -93 28 105 -27 -149 -45 106 56 -79 -35 117 93 -84 -121 27 84 -48 -111 37 149 36 -106 -35 92 25 -129 -89 91 108 -42 -76 67 114 -46 -147 -22 99 14 -102 -11 140 80 -95 -91 58 64 -89 -115 58 140 5 -95 11 113 -2 -146 -67 100 70 -75 -52 109 110 -67 -128 14 88 -37 -119 17 152 53 -100 -45 91 38 -124 -104 75 115 -34 -80 62 125 -30 -149 -34 98 16 -107 -22 138 91 -87 -92 56 72 -87 -123 46 140 9 -93 10 119 5 -148 -72 94 68 -79 -57 110 118 -63 -127 15 87 -42 -125 14 149 52 -97 -39 98 39 -128 -105 76 107 -43 -79 75 129 -36 -145 -24 98 5 -115 -17 142 85 -88 -80 71 63 -100 -123 53 133 -5 -93 30 126 -5 -149 -61 99 48 -94 -45 126 109 -73 -113 35 83 -65 -130 31 150 31 -99 -13 113 21 -144 -90 90 87 -68 -67 99 124 -56 -137 2 94 -27 -124 7 153 61 -99 -50 92 44 -128 -108 76 117 -37 -84 67 129 -37 -150 -26 102 7 -115 -13 147 84 -95 -84 70 62 -103 -120 61 137 -11 -96 35 124 -17 -154 -53 105 43 -98 -35 134 101 -87 -113 46 79 -79 -122 52 151 12 -104 4 115 1 -151 -68 106 73 -81 -53 116 110 -82 -132 26 93 -51 -122 37 157 31 -112 -26 105 16 -145 -83 105 97 -65 -66 97 114 -73 -145 10 103 -25 -117 26 159 44 -117 -51 93 31 -133 -87 105 116 -52 -81 76 110 -67 -153 -2 115 -1 -111 11 154 51 -121 -73 82 43 -119 -92 103 131 -43 -93 54 108 -62 -157 -8 124 17 -103 4 148 55 -128 -90 79 57 -106 -90 103 137 -36 -107 40 106 -54 -157 -7 133 35 -97 -8 141 55 -132 -100 75 69 -92 -86 102 143 -38 -119 27 101 -49 -152 -9 142 45 -99 -17 131 49 -138 -104 77 81 -79 -83 102 140 -41 -128 16 98 -44 -147 -1 151 51 -99 -23 121 42 -141 -106 82 88 -74 -77 103 137 -52 -139 11 101 -42 -141 11 159 51 -106 -32 113 35 -144 -101 93 96 -69 -75 102 129 -62 -145 12 103 -39 -132 22 162 44 -115 -33 109 25 -148 -90 105 101 -71 -69 104 117 -80 -149 19 106 -39 -122 38 165 31 -122 -33 106 13 -150 -72 121 99 -75 -66 106 103 -96 -145 32 110 -42 -111 53 162 13 -134 -30 107 2 -150 -52 137 95 -81 -62 107 83 -115 -139 51 111 -46 -101 71 156 -10 -143 -19 107 -9 -147 -26 151 82 -98 -54 111 65 -131 -125 72 110 -58 -91 86 145 -39 -150 -6 107 -25 -141 0 163 62 -109 -44 113 41 -145 -105 98 107 -65 -78 103 130 -69 -151 14 105 -41 -131 30 168 35 -121 -30 112 14 -155 -77 121 92 -82 -61 119 105 -98 -140 41 103 -59 -118 65 165 1 -133 -8 113 -15 -159 -43 142 74 -97 -42 130 74 -131 -124 70 94 -76 -96 95 152 -36 -135 17 110 -45 -157 -1 156 46 -106 -16 136 37 -154 -97 97 76 -95 -69 125 130 -76 -129 43 98 -78 -142 45 162 11 -115 14 134 -9 -169 -58 121 53 -108 -33 149 95 -113 -112 72 79 -106 -118 91 153 -29 -114 45 124 -55 -169 -10 137 19 -114 7 160 47 -144 -79 95 47 -130 -76 133 127 -71 -97 80 98 -99 -155 41 137 -20 -110 52 156 -7 -161 -38 112 8 -139 -25 161 87 -107 -69 103 60 -138 -119 92 122 -61 -91 95 135 -67 -156 13 114 -34 -135 34 174 32 -129 -28 118 9 -164 -66 133 90 -94 -53 130 94 -120 -132 63 97 -80 -107 90 161 -29 -135 22 114 -48 -166 -1 157 39 -112 -4 147 33 -159 -89 104 63 -113 -65 141 125 -88 -115 67 88 -105 -141 64 153 -20 -110 52 144 -37 -173 -27 127 11 -128 0 169 65 -132 -71 103 40 -145 -92 126 122 -74 -82 101 107 -103 -154 44 121 -49 -115 69 167 -11 -147 -11 115 -23 -161 -19 163 62 -113 -32 135 45 -156 -105 101 85 -98 -71 133 132 -87 -132 52 98 -88 -142 64 164 -5 -120 34 136 -35 -176 -30 135 25 -124 -2 168 62 -140 -80 102 46 -139 -84 134 128 -78 -89 96 100 -113 -154 53 129 -43 -111 76 163 -27 -159 -7 118 -27 -156 1 172 53 -119 -27 134 27 -164 -91 118 83 -101 -58 141 114 -109 -129 66 91 -100 -124 92 161 -33 -121 49 128 -62 -176 1 145 5 -122 25 169 24 -160 -56 114 21 -149 -49 159 101 -104 -70 114 68 -142 -128 91 118 -71 -92 110 143 -75 -154 32 111 -62 -143 53 176 7 -130 8 134 -21 -178 -37 147 46 -119 -13 164 63 -149 -93 102 56 -133 -80 142 129 -84 -100 92 95 -119 -151 67 137 -46 -107 84 158 -46 -164 4 121 -38 -151 25 180 35 -132 -14 134 2 -176 -65 139 68 -111 -37 156 81 -139 -112 89 72 -121 -96 127 144 -71 -112 77 106 -105 -161 51 146 -32 -116 69 162 -33 -169 -11 123 -26 -152 12 180 47 -131 -27 133 12 -174 -73 138 78 -109 -43 152 91 -135 -120 85 78 -119 -103 123 148 -66 -113 76 110 -104 -165 50 146 -30 -115 67 164 -32 -172 -11 123 -24 -154 14 181 43 -132 -24 135 8 -177 -69 139 70 -113 -39 157 86 -141 -112 93 71 -124 -97 131 141 -74 -107 86 105 -113 -160 58 142 -45 -113 83 162 -44 -168 5 121 -42 -153 30 181 26 -134 -4 138 -9 -183 -51 145 51 -121 -21 168 67 -152 -92 106 53 -141 -77 150 123 -93 -91 108 88 -134 -144 82 127 -71 -101 110 151 -72 -157 36 114 -71 -148 63 178 -5 -132 29 139 -43 -186 -13 150 17 -129 16 177 31 -163 -57 123 17 -160 -44 169 92 -116 -56 135 55 -163 -112 114 95 -102 -71 144 123 -109 -130 74 93 -116 -127 107 159 -54 -115 77 128 -90 -172 33 140 -37 -124 71 176 -19 -165 -2 127 -38 -165 12 181 34 -131 -1 149 0 -184 -58 138 39 -131 -18 180 72 -145 -83 114 43 -156 -80 149 116 -98 -73 127 86 -145 -136 89 105 -96 -92 130 147 -85 -137 63 101 -106 -149 80 163 -34 -118 72 143 -71 -181 16 138 -34 -134 58 184 -2 -155 -5 128 -35 -178 -8 172 39 -126 1 161 14 -181 -66 130 34 -139 -24 179 80 -136 -70 120 41 -165 -89 141 106 -103 -62 142 91 -145 -133 91 91 -112 -93 137 144 -87 -119 83 100 -124 -149 84 148 -53 -109 95 144 -79 -169 31 125 -63 -139 75 181 -18 -143 30 132 -59 -182 11 165 3 -128 34 172 -5 -180 -32 131 -7 -158 2 186 54 -138 -28 140 9 -182 -61 148 61 -124 -24 170 65 -160 -92 113 47 -149 -67 162 110 -109 -77 123 70 -158 -123 111 107 -100 -77 142 125 -116 -134 79 89 -122 -121 118 155 -67 -109 93 118 -113 -166 59 136 -65 -114 101 166 -60 -158 36 118 -78 -158 60 175 -17 -128 51 148 -59 -187 4 144 -22 -138 49 185 0 -161 -9 132 -33 -177 0 177 33 -130 7 162 1 -187 -50 136 19 -145 -1 185 57 -149 -50 128 15 -179 -56 161 76 -121 -31 161 54 -171 -96 118 56 -140 -51 170 105 -124 -83 116 56 -164 -105 133 107 -100 -65 146 100 -140 -128 93 84 -123 -95 142 140 -92 -105 101 89 -137 -142 97 129 -81 -95 125 138 -102 -150 63 104 -103 -130 110 163 -57 -121 81 121 -107 -168 57 141 -57 -115 98 164 -62 -161 36 115 -81 -154 68 177 -26 -128 57 143 -74 -186 21 145 -35 -132 69 182 -23 -162 12 127 -58 -171 30 178 5 -132 37 157 -37 -186 -13 141 -15 -144 37 190 15 -157 -8 135 -33 -182 -5 175 26 -130 19 168 -3 -185 -40 136 3 -153 8 190 42 -147 -22 137 -9 -187 -37 161 44 -130 1 176 29 -175 -59 128 14 -160 -20 184 65 -136 -32 142 14 -185 -64 146 56 -129 -16 180 56 -162 -71 121 25 -164 -44 176 82 -124 -40 148 34 -181 -84 135 62 -130 -31 177 79 -148 -79 119 35 -168 -66 162 94 -117 -46 148 54 -170 -98 121 61 -131 -46 175 95 -135 -81 120 42 -170 -84 150 96 -114 -51 155 69 -162 -104 115 60 -139 -59 169 105 -123 -78 123 51 -169 -98 137 93 -114 -49 161 83 -152 -106 108 56 -146 -69 163 110 -115 -70 131 57 -169 -105 127 87 -116 -52 167 94 -140 -102 110 50 -156 -78 158 109 -110 -63 141 63 -167 -107 121 74 -125 -50 170 99 -134 -90 113 47 -163 -84 151 100 -111 -51 151 66 -165 -104 116 61 -135 -51 173 98 -128 -76 124 42 -171 -85 146 85 -115 -38 165 68 -160 -95 117 45 -148 -50 173 92 -125 -54 135 34 -177 -83 141 65 -124 -28 174 66 -158 -76 121 29 -163 -46 172 80 -125 -33 150 28 -181 -72 135 43 -138 -12 182 58 -153 -54 127 7 -177 -38 168 58 -126 -9 163 18 -184 -58 133 15 -148 3 187 45 -145 -26 135 -16 -183 -25 164 34 -128 18 175 5 -178 -31 131 -16 -160 19 186 26 -142 8 143 -36 -188 -10 154 -1 -132 48 181 -12 -169 -1 127 -48 -164 39 179 0 -129 46 148 -58 -182 13 137 -37 -130 75 178 -32 -151 31 120 -82 -166 57 163 -32 -116 84 147 -82 -169 40 120 -77 -126 101 167 -54 -130 71 109 -117 -158 76 137 -68 -97 119 137 -103 -144 70 92 -117 -114 124 145 -79 -99 111 92 -143 -135 96 104 -101 -72 151 119 -122 -110 99 63 -151 -95 145 113 -104 -57 144 68 -163 -105 115 60 -133 -43 174 87 -134 -64 125 24 -174 -63 153 65 -122 -13 169 35 -171 -60 124 10 -157 -5 182 46 -136 -8 142 -19 -188 -22 149 11 -133 36 180 0 -166 -6 124 -46 -165 34 176 0 -127 50 146 -63 -180 18 132 -49 -127 87 174 -46 -144 51 112 -102 -155 72 151 -55 -102 106 134 -104 -152 64 98 -105 -107 127 143 -84 -104 103 84 -145 -128 108 106 -100 -64 154 101 -133 -104 104 52 -152 -70 158 97 -112 -45 145 40 -173 -81 129 42 -134 -12 180 53 -146 -40 125 -9 -178 -21 164 34 -124 21 164 -13 -177 -17 127 -30 -146 49 181 -4 -139 31 127 -71 -174 33 147 -38 -114 92 156 -67 -153 46 105 -101 -132 102 152 -61 -104 103 105 -130 -142 87 100 -104 -79 145 120 -111 -100 102 53 -155 -92 139 95 -106 -40 154 56 -163 -81 117 30 -146 -19 178 61 -132 -24 134 -12 -183 -29 149 16 -127 35 174 -8 -163 -3 120 -53 -157 47 173 -15 -120 63 134 -82 -169 39 125 -69 -109 110 154 -70 -127 74 89 -126 -130 105 125 -81 -72 134 94 -137 -117 98 61 -132 -60 161 95 -114 -52 128 26 -174 -67 138 46 -125 3 173 29 -159 -32 121 -25 -164 12 173 15 -122 37 147 -51 -175 14 127 -48 -124 85 166 -46 -131 57 103 -108 -145 85 133 -70 -83 123 113 -120 -127 84 69 -127 -78 151 109 -106 -60 126 40 -169 -80 128 51 -123 -6 173 45 -151 -37 119 -17 -167 -1 166 21 -121 38 151 -43 -174 8 123 -51 -127 82 168 -42 -125 61 103 -111 -147 81 124 -72 -79 130 113 -117 -117 86 61 -138 -77 149 100 -107 -46 134 33 -169 -74 127 33 -127 4 175 35 -145 -19 120 -36 -170 10 159 0 -114 61 149 -56 -164 26 110 -74 -121 98 154 -55 -108 85 90 -130 -133 92 101 -94 -63 148 97 -127 -91 102 34 -154 -53 154 70 -113 -11 147 8 -172 -40 125 -7 -134 36 176 1 -135 21 116 -71 -161 43 140 -38 -101 98 137 -88 -139 61 84 -113 -100 126 125 -85 -70 119 59 -156 -96 114 56 -119 -18 169 55 -138 -39 117 -15 -167 -10 157 18 -116 44 151 -43 -163 13 111 -65 -125 87 156 -48 -108 78 94 -121 -134 86 100 -90 -59 144 97 -126 -88 101 30 -152 -49 155 65 -111 -5 147 -1 -169 -31 121 -16 -132 48 172 -10 -128 38 109 -87 -154 57 129 -56 -86 115 122 -103 -122 76 63 -130 -80 141 101 -99 -42 131 33 -162 -65 119 23 -127 14 172 20 -140 -1 115 -56 -161 31 146 -24 -100 84 135 -80 -144 52 87 -103 -96 124 123 -85 -72 113 53 -154 -93 114 52 -114 -11 165 43 -140 -30 114 -27 -161 11 156 3 -108 59 138 -64 -156 31 103 -80 -108 107 138 -70 -90 95 66 -142 -106 107 76 -104 -29 156 56 -137 -52 109 -10 -154 -3 157 19 -112 41 137 -50 -162 19 109 -63 -110 101 145 -61 -102 78 72 -133 -111 104 88 -95 -35 147 65 -141 -63 106 0 -151 -8 159 29 -112 27 135 -47 -162 16 114 -54 -107 95 147 -61 -109 75 74 -128 -113 104 95 -90 -38 145 61 -140 -66 104 5 -143 -3 161 30 -114 26 127 -51 -161 16 116 -50 -102 97 144 -66 -109 71 69 -131 -104 111 93 -89 -34 142 52 -146 -62 105 1 -139 8 166 22 -112 30 122 -62 -160 25 114 -53 -93 106 133 -77 -107 75 60 -132 -90 122 85 -93 -23 144 35 -153 -54 105 -10 -134 24 162 6 -111 39 113 -77 -151 42 110 -63 -79 117 117 -92 -97 83 41 -140 -68 132 71 -100 -4 146 9 -156 -32 108 -28 -128 50 159 -17 -107 58 98 -102 -137 68 98 -78 -61 134 96 -112 -78 94 21 -148 -40 144 45 -103 18 141 -22 -156 -4 105 -51 -114 78 146 -46 -97 77 76 -125 -113 90 77 -94 -33 149 61 -128 -51 101 -12 -150 -3 146 13 -102 50 128 -61 -146 30 93 -80 -89 111 124 -74 -74 96 46 -146 -80 114 48 -105 5 156 22 -138 -14 100 -51 -143 44 142 -25 -87 85 108 -98 -124 66 67 -105 -55 141 88 -102 -40 112 0 -159 -34 124 6 -105 51 150 -30 -132 27 85 -94 -115 88 119 -64 -57 117 67 -136 -87 92 26 -122 -7 156 36 -113 7 110 -52 -155 20 117 -40 -86 101 123 -78 -105 69 49 -128 -71 127 77 -92 -12 135 9 -152 -31 104 -27 -119 54 151 -22 -103 59 85 -107 -124 73 87 -81 -42 139 75 -118 -60 95 -5 -145 -9 142 18 -95 46 128 -56 -143 30 86 -82 -87 113 116 -74 -63 98 36 -145 -68 110 33 -104 21 152 4 -128 6 94 -70 -133 61 127 -45 -69 104 86 -116 -102 79 38 -119 -26 148 55 -105 -3 111 -37 -153 4 113 -36 -90 91 128 -65 -102 67 53 -127 -80 115 73 -86 -7 135 13 -144 -29 96 -35 -121 53 145 -23 -91 68 84 -109 -116 76 71 -91 -34 142 65 -114 -38 96 -21 -147 3 133 -4 -89 71 122 -68 -124 46 66 -100 -74 121 96 -83 -34 115 12 -153 -40 106 -4 -103 52 149 -22 -110 42 76 -101 -113 85 94 -73 -34 130 57 -126 -58 90 -9 -132 13 147 7 -93 52 105 -79 -134 45 81 -80 -57 128 93 -93 -51 94 2 -146 -29 122 11 -92 53 136 -41 -126 30 71 -96 -93 102 102 -71 -39 115 31 -142 -55 98 -1 -111 36 149 -2 -103 40 85 -93 -124 66 90 -70 -40 131 70 -116 -55 87 -9 -137 1 138 10 -88 54 113 -70 -131 41 70 -89 -64 122 92 -85 -39 105 1 -148 -33 110 -3 -94 60 136 -36 -110 41 65 -107 -95 96 88 -74 -23 128 33 -136 -41 92 -25 -119 41 141 -13 -85 62 83 -104 -115 69 64 -89 -26 139 59 -107 -26 93 -30 -142 13 121 -15 -77 84 109 -79 -104 57 43 -113 -51 129 66 -87 0 116 -22 -147 -7 95 -42 -88 86 126 -55 -81 74 42 -128 -74 101 45 -90 13 138 2 -125 0 83 -69 -114 69 118 -46 -56 103 60 -123 -78 82 15 -113 10 146 20 -98 28 91 -76 -129 46 88 -63 -49 125 81 -100 -54 84 -8 -137 -7 128 10 -80 59 114 -63 -120 39 58 -94 -63 118 81 -82 -22 106 -9 -143 -22 100 -23 -89 75 128 -46 -89 61 48 -120 -77 100 56 -82 7 132 7 -128 -8 81 -60 -111 66 119 -42 -57 95 57 -123 -80 83 17 -105 14 142 15 -99 26 84 -80 -125 52 87 -63 -40 123 69 -104 -51 83 -15 -132 4 125 0 -77 69 102 -77 -114 49 49 -101 -42 127 67 -85 -8 104 -28 -141 0 94 -37 -76 91 113 -64 -77 72 27 -130 -53 110 36 -82 32 129 -24 -124 15 69 -83 -88 93 98 -62 -34 106 22 -133 -46 87 -11 -101 51 135 -21 -87 54 61 -109 -93 80 60 -81 -2 134 27 -112 -11 79 -58 -118 50 115 -36 -53 99 68 -112 -76 71 8 -111 9 137 16 -86 38 88 -78 -120 46 70 -74 -35 125 66 -94 -29 86 -29 -136 7 112 -18 -67 85 101 -79 -91 61 26 -115 -34 122 43 -80 26 109 -45 -129 19 70 -69 -64 108 94 -73 -40 90 0 -138 -29 101 -10 -80 67 120 -48 -92 50 42 -114 -66 104 54 -76 14 122 -11 -126 -1 72 -66 -90 85 105 -53 -41 94 27 -130 -49 86 -4 -92 47 132 -21 -86 50 55 -106 -89 82 56 -76 3 131 17 -113 -7 73 -63 -109 60 107 -44 -43 101 49 -117 -59 77 -6 -107 29 131 -3 -79 55 71 -97 -100 63 51 -81 -10 132 37 -99 -1 78 -57 -123 40 96 -43 -44 105 68 -100 -61 70 -10 -119 9 125 1 -70 63 86 -84 -103 53 38 -93 -21 128 44 -85 9 89 -53 -125 25 84 -53 -48 110 79 -83 -49 77 -14 -128 -3 111 -5 -68 74 101 -72 -95 52 26 -105 -30 120 43 -77 25 101 -47 -124 22 68 -68 -51 112 82 -73 -28 86 -16 -133 -9 95 -20 -69 82 105 -61 -78 62 19 -119 -36 108 28 -71 42 112 -43 -113 27 51 -88 -60 106 71 -69 -6 100 -20 -129 -6 78 -47 -71 90 101 -58 -54 78 9 -130 -36 95 5 -74 60 117 -41 -93 44 37 -106 -60 99 51 -70 21 114 -21 -117 7 61 -72 -73 94 89 -60 -23 96 2 -128 -24 82 -27 -78 74 111 -45 -64 65 24 -122 -53 91 20 -74 45 120 -27 -98 33 44 -100 -71 94 63 -66 9 114 -9 -120 -2 65 -62 -79 86 95 -52 -30 90 11 -125 -35 80 -21 -81 67 116 -37 -68 60 29 -119 -58 88 25 -76 39 121 -23 -96 27 46 -95 -72 91 63 -66 8 111 -7 -119 -4 65 -61 -80 85 94 -52 -30 91 8 -125 -34 77 -21 -80 68 114 -39 -64 64 27 -118 -53 87 20 -73 46 117 -26 -94 32 42 -99 -65 91 57 -64 12 113 -12 -114 3 60 -67 -72 90 87 -54 -21 95 -1 -122 -23 75 -33 -74 76 104 -47 -54 70 13 -121 -42 89 5 -70 58 112 -39 -85 44 32 -105 -53 94 41 -66 30 110 -30 -111 19 47 -83 -61 101 71 -64 -2 98 -21 -122 -5 68 -52 -62 94 89 -59 -35 80 -7 -125 -18 84 -17 -61 79 97 -55 -67 59 6 -116 -27 101 15 -63 58 100 -55 -93 38 28 -98 -36 109 41 -66 28 95 -48 -112 24 51 -73 -38 112 61 -69 -2 83 -40 -120 13 73 -47 -44 102 74 -75 -37 69 -24 -119 5 93 -20 -48 87 78 -78 -65 57 -6 -110 0 111 6 -58 63 78 -78 -87 51 18 -92 -4 118 24 -68 35 74 -77 -101 43 44 -74 -10 121 35 -79 6 67 -66 -106 42 69 -52 -18 113 42 -93 -19 61 -50 -105 43 92 -34 -30 97 42 -102 -45 61 -26 -95 42 111 -20 -45 75 42 -107 -59 65 -3 -84 40 117 -14 -66 52 41 -106 -69 72 24 -71 33 119 -11 -84 30 42 -95 -71 79 48 -62 21 111 -10 -102 10 48 -79 -68 87 69 -56 2 98 -14 -113 -5 58 -59 -62 89 81 -54 -19 84 -12 -120 -13 71 -33 -57 88 87 -59 -41 67 -10 -118 -13 87 -12 -54 81 88 -63 -65 53 -3 -111 -10 100 6 -55 67 81 -73 -81 46 11 -96 -5 112 21 -59 46 72 -75 -92 45 27 -80 -1 116 25 -70 27 63 -77 -97 48 48 -64 1 116 24 -84 5 58 -71 -93 54 68 -50 -5 108 19 -97 -10 56 -62 -86 64 82 -43 -13 95 9 -109 -23 59 -46 -73 71 95 -39 -26 81 6 -115 -25 67 -28 -65 74 98 -45 -45 65 2 -116 -25 80 -9 -56 74 95 -51 -59 52 2 -111 -20 92 4 -52 67 85 -64 -75 45 7 -101 -7 106 12 -53 57 72 -74 -84 45 18 -84 1 114 18 -62 40 61 -80 -88 47 31 -72 9 116 15 -72 26 51 -86 -85 59 45 -58 13 113 6 -89 11 44 -78 -76 71 59 -53 12 103 -5 -101 2 46 -71 -64 84 69 -51 4 89 -20 -108 2 52 -61 -49 93 70 -55 -7 77 -30 -113 4 61 -44 -38 99 67 -64 -19 64 -36 -110 16 73 -35 -29 99 56 -78 -32 56 -40 -100 29 86 -26 -29 90 43 -92 -38 55 -34 -89 44 96 -25 -29 82 25 -104 -41 59 -27 -75 60 99 -32 -36 70 9 -111 -34 67 -17 -59 69 94 -42 -48 60 -1 -112 -23 80 -10 -51 73 86 -55 -56 51 -8 -106 -7 92 -1 -46 73 71 -73 -65 48 -8 -95 12 102 -2 -45 69 53 -88 -65 51 -5 -82 29 106 -6 -48 59 35 -99 -60 61 2 -69 44 108 -19 -57 51 23 -104 -47 73 8 -56 54 98 -35 -67 44 11 -103 -29 87 13 -50 59 86 -55 -73 41 4 -96 -8 100 12 -47 59 69 -74 -75 44 4 -85 12 108 7 -51 52 51 -88 -71 52 6 -74 29 109 -5 -57 46 32 -98 -61 64 11 -61 47 105 -25 -65 41 15 -101 -39 77 15 -50 55 91 -46 -71 38 7 -99 -17 92 13 -47 59 73 -66 -75 40 3 -88 5 104 7 -47 58 52 -84 -70 48 2 -77 28 106 -5 -50 53 32 -99 -59 61 3 -64 51 102 -23 -56 48 13 -104 -38 71 2 -52 62 89 -44 -61 46 -1 -104 -13 88 3 -42 70 71 -67 -59 43 -11 -94 13 95 -7 -38 70 49 -87 -56 51 -16 -82 38 99 -18 -36 67 24 -101 -44 57 -18 -64 61 94 -33 -37 61 1 -109 -24 66 -20 -45 77 79 -52 -36 55 -22 -107 2 74 -20 -31 87 58 -73 -35 51 -36 -95 28 81 -25 -20 88 32 -88 -31 48 -46 -77 56 81 -33 -11 81 2 -101 -17 46 -49 -53 82 71 -46 -4 72 -27 -104 2 49 -49 -30 96 56 -59 -2 60 -51 -100 26 51 -48 -7 104 30 -71 2 44 -69 -83 48 51 -47 14 101 0 -83 7 33 -79 -58 75 46 -46 30 91 -29 -88 19 23 -82 -27 93 34 -47 37 70 -60 -85 34 16 -76 3 103 14 -50 45 48 -84 -70 46 7 -66 33 102 -10 -50 45 21 -98 -45 63 2 -53 59 90 -35 -52 46 -4 -101 -16 75 -7 -38 76 71 -62 -44 46 -25 -94 18 85 -16 -25 82 41 -83 -32 45 -41 -79 52 80 -28 -11 82 6 -98 -16 46 -51 -52 77 70 -44 -1 72 -29 -101 6 41 -54 -24 96 46 -56 9 55 -61 -91 33 38 -55 6 104 16 -67 20 39 -81 -69 57 31 -49 33 99 -16 -69 26 15 -93 -38 78 21 -44 54 78 -50 -66 36 -4 -90 -1 89 4 -36 68 49 -80 -53 43 -19 -77 37 90 -17 -24 71 16 -97 -32 48 -33 -54 70 78 -37 -14 67 -20 -103 -2 52 -43 -29 91 53 -57 -5 54 -52 -92 29 48 -46 2 100 20 -70 7 36 -75 -70 58 38 -46 28 95 -18 -73 21 18 -85 -35 79 22 -42 52 74 -54 -69 33 -3 -86 7 91 1 -34 64 43 -82 -51 44 -23 -70 44 90 -21 -24 68 4 -99 -24 49 -35 -47 78 71 -45 -9 61 -32 -100 11 47 -45 -16 97 41 -60 6 47 -65 -82 40 38 -47 19 100 4 -67 20 25 -86 -50 68 25 -44 47 86 -37 -65 33 -3 -91 -9 82 5 -33 67 54 -71 -51 41 -24 -82 31 85 -17 -17 74 16 -92 -24 43 -47 -54 69 70 -37 0 68 -26 -96 5 36 -56 -21 93 40 -51 17 52 -65 -80 34 25 -58 19 102 4 -53 32 23 -90 -50 60 10 -46 55 86 -34 -49 41 -9 -95 -11 68 -12 -28 80 54 -65 -32 41 -40 -86 35 67 -28 -2 88 13 -83 -7 32 -64 -55 70 53 -38 23 78 -33 -84 18 18 -74 -12 91 23 -41 44 51 -73 -66 38 -4 -67 33 93 -9 -33 56 13 -94 -35 48 -23 -48 70 75 -40 -18 55 -30 -97 5 50 -38 -14 92 38 -60 3 40 -66 -77 44 37 -43 24 95 -6 -64 24 16 -87 -38 70 17 -38 56 74 -50 -54 35 -16 -90 10 77 -8 -21 76 35 -78 -32 37 -44 -68 53 67 -30 5 80 -14 -89 1 28 -66 -30 85 40 -41 29 59 -57 -77 28 9 -65 17 95 3 -39 51 24 -90 -45 48 -14 -49 61 79 -32 -24 53 -22 -96 -4 50 -34 -19 90 43 -57 0 40 -59 -79 38 38 -42 21 95 -2 -63 20 17 -87 -40 67 14 -38 56 73 -49 -51 35 -19 -88 9 73 -13 -17 78 30 -78 -26 35 -50 -65 58 59 -32 13 79 -21 -86 6 20 -67 -21 85 29 -37 41 53 -65 -67 34 -5 -68 30 89 -8 -29 58 10 -93 -29 44 -30 -43 73 65 -38 -7 56 -38 -92 13 34 -45 -1 94 25 -53 19 33 -78 -61 47 14 -46 45 87 -23 -47 38 -7 -95 -14 63 -12 -25 75 53 -59 -22 37 -48 -80 36 56 -30 10 88 1 -75 6 21 -74 -40 72 28 -35 45 69 -52 -61 29 -10 -78 14 82 -6 -18 68 26 -83 -29 35 -43 -55 61 61 -32 8 68 -29 -87 8 22 -62 -9 90 23 -37 38 40 -76 -60 38 -6 -56 42 87 -18 -27 52 -8 -95 -15 46 -32 -25 87 53 -48 1 45 -55 -81 28 32 -45 20 96 3 -53 26 15 -86 -39 58 1 -33 62 70 -44 -35 40 -30 -89 13 60 -23 -4 86 23 -68 -4 29 -67 -55 60 36 -34 35 76 -34 -63 24 -2 -82 -1 79 3 -23 67 36 -75 -35 34 -41 -63 51 63 -27 8 73 -19 -84 3 18 -65 -16 86 27 -35 41 44 -70 -61 33 -10 -59 42 84 -15 -18 58 -6 -93 -14 39 -40 -26 82 48 -42 12 49 -59 -76 31 18 -51 26 92 -2 -41 38 6 -90 -33 53 -13 -31 72 63 -44 -15 42 -43 -85 24 43 -35 9 93 10 -60 17 17 -81 -44 59 14 -33 56 72 -42 -42 35 -28 -84 15 65 -19 -5 82 19 -71 -8 27 -64 -48 62 37 -32 39 72 -39 -64 25 -7 -79 8 78 -3 -16 69 25 -76 -27 33 -46 -52 62 57 -29 18 67 -34 -78 14 11 -65 1 87 13 -30 49 30 -80 -42 34 -27 -51 59 71 -28 -2 58 -30 -87 5 27 -51 -3 91 22 -42 33 31 -78 -53 39 -6 -46 54 77 -26 -22 48 -24 -90 1 43 -35 -8 86 29 -50 13 28 -72 -59 44 15 -39 48 81 -26 -40 35 -18 -90 -2 54 -20 -10 83 32 -57 -4 27 -64 -60 49 31 -33 41 79 -27 -54 28 -10 -84 -1 66 -8 -15 76 35 -65 -20 26 -57 -60 54 45 -29 30 77 -30 -66 18 -4 -76 2 77 3 -19 65 29 -75 -30 30 -43 -53 59 56 -28 18 66 -33 -76 14 8 -67 3 82 9 -26 55 26 -78 -36 33 -32 -47 62 59 -30 6 57 -38 -79 13 14 -56 7 89 11 -33 42 19 -82 -39 38 -22 -38 65 64 -29 -1 49 -42 -83 17 24 -46 13 91 7 -42 33 12 -85 -38 44 -14 -34 68 62 -39 -12 40 -46 -80 21 34 -39 17 89 4 -47 25 8 -82 -32 51 -7 -23 69 55 -47 -19 34 -46 -76 29 41 -32 20 84 -6 -56 18 3 -82 -23 62 2 -19 69 49 -56 -26 31 -49 -67 40 47 -27 24 78 -18 -63 15 0 -77 -9 70 3 -17 67 35 -67 -26 30 -47 -59 53 49 -27 24 69 -30 -66 17 -1 -72 4 76 3 -16 63 24 -75 -26 28 -48 -45 63 51 -27 24 60 -45 -67 17 -2 -64 18 81 0 -16 58 8 -81 -20 29 -46 -30 73 43 -30 24 47 -55 -67 25 -4 -56 35 81 -9 -17 54 -9 -88 -12 30 -42 -16 82 35 -36 24 36 -69 -56 33 -3 -45 50 76 -20 -16 47 -22 -85 -2 33 -39 -2 86 22 -41 25 21 -75 -46 41 -6 -34 62 67 -30 -15 40 -40 -82 17 34 -36 17 85 6 -46 26 6 -84 -27 50 -8 -22 72 51 -44 -11 32 -53 -70 32 31 -33 32 81 -13 -44 25 -9 -85 -11 54 -11 -9 78 32 -56 -6 25 -64 -56 49 24 -31 42 70 -32 -43 27 -22 -79 13 56 -18 4 79 12 -62 2 13 -70 -35 59 17 -24 55 52 -52 -36 27 -37 -69 34 54 -21 18 74 -14 -66 9 2 -71 -10 70 5 -14 64 30 -66 -25 23 -51 -47 55 42 -26 30 64 -40 -59 20 -11 -69 18 71 -6 -4 66 2 -74 -11 20 -57 -26 71 30 -27 43 45 -61 -49 24 -27 -56 42 64 -18 6 61 -22 -75 4 9 -58 1 79 13 -21 52 21 -75 -31 27 -38 -37 65 49 -27 22 49 -52 -65 21 -4 -55 31 75 -8 -11 52 -10 -81 -9 21 -46 -10 79 27 -32 35 28 -71 -48 32 -19 -40 57 65 -24 2 49 -40 -75 12 12 -48 17 83 4 -24 42 1 -82 -23 32 -32 -17 75 40 -34 18 33 -68 -58 29 -2 -40 49 72 -21 -14 42 -29 -82 4 27 -40 9 83 13 -36 29 8 -79 -31 39 -18 -23 71 51 -37 2 34 -59 -65 29 12 -37 40 76 -16 -27 37 -21 -83 2 37 -30 4 83 19 -44 19 12 -78 -36 43 -5 -24 66 55 -39 -8 31 -51 -68 29 24 -32 36 77 -15 -38 31 -17 -82 -2 47 -21 1 81 22 -47 10 14 -75 -40 46 2 -24 62 57 -41 -20 28 -47 -68 29 30 -30 31 76 -16 -44 25 -16 -79 -3 50 -18 1 79 19 -52 6 14 -73 -39 51 9 -21 62 53 -44 -22 27 -48 -65 33 37 -27 33 75 -20 -44 19 -17 -77 0 52 -14 2 77 17 -57 3 11 -71 -34 55 11 -21 61 49 -48 -24 23 -49 -61 38 37 -23 33 70 -24 -48 21 -17 -76 9 55 -12 5 74 9 -59 3 8 -69 -27 59 9 -15 63 42 -54 -22 21 -50 -54 45 36 -24 38 65 -32 -47 19 -24 -72 19 58 -15 9 74 -2 -60 6 1 -70 -14 62 7 -13 63 31 -60 -18 17 -55 -45 52 31 -22 43 57 -42 -43 20 -30 -65 30 53 -17 19 70 -15 -61 10 -5 -70 0 63 -1 -4 67 17 -63 -9 13 -61 -32 61 23 -19 52 47 -54 -35 20 -39 -55 44 45 -19 29 64 -31 -54 16 -15 -68 16 63 -8 4 67 0 -64 -2 6 -65 -15 64 10 -13 60 30 -62 -23 18 -53 -43 54 34 -20 42 51 -45 -46 19 -27 -63 34 55 -16 18 66 -20 -60 10 -8 -67 4 65 -1 -3 64 9 -67 -9 10 -59 -24 62 20 -17 52 36 -59 -30 19 -44 -47 51 40 -21 33 57 -39 -51 19 -24 -62 29 58 -15 13 66 -16 -63 6 -2 -64 0 67 4 -6 64 12 -63 -13 12 -57 -26 64 23 -18 51 40 -57 -33 21 -41 -50 48 43 -21 32 56 -38 -52 17 -21 -62 24 57 -13 13 65 -13 -64 6 -3 -66 -1 67 2 -5 63 14 -65 -12 11 -58 -28 63 20 -18 52 38 -57 -32 18 -45 -49 49 40 -20 35 57 -38 -48 18 -26 -61 29 55 -12 16 68 -18 -60 9 -9 -67 3 62 -2 -1 65 9 -65 -6 7 -63 -20 62 14 -16 59 33 -59 -23 17 -51 -44 50 30 -20 46 53 -43 -39 18 -35 -59 36 46 -16 27 63 -23 -53 14 -17 -68 13 57 -9 7 70 0 -61 5 1 -68 -9 60 6 -6 64 22 -59 -13 12 -60 -33 57 20 -17 55 44 -51 -27 18 -46 -52 44 35 -17 38 58 -35 -41 20 -31 -64 27 46 -18 22 68 -15 -50 15 -14 -70 6 52 -11 7 70 9 -52 3 1 -71 -19 55 3 -8 65 29 -53 -9 13 -61 -38 51 17 -18 57 46 -45 -23 20 -50 -57 38 29 -20 40 62 -33 -34 21 -35 -67 22 39 -21 27 71 -13 -45 17 -19 -74 4 46 -14 10 74 8 -49 10 -3 -74 -16 48 -4 -4 71 26 -47 0 9 -67 -37 45 4 -15 64 45 -42 -11 20 -56 -53 38 15 -24 52 61 -31 -21 27 -44 -65 24 28 -27 36 69 -19 -31 24 -28 -74 9 33 -26 20 75 0 -36 23 -12 -76 -9 37 -20 6 76 17 -39 18 2 -74 -27 37 -16 -7 73 34 -37 9 15 -68 -42 35 -5 -18 61 49 -31 0 26 -58 -56 28 4 -28 51 62 -25 -9 32 -46 -67 18 12 -33 38 71 -11 -15 33 -30 -75 6 21 -34 23 75 2 -21 33 -14 -78 -7 23 -33 7 76 15 -24 31 0 -75 -24 26 -30 -9 73 29 -25 27 15 -71 -35 24 -26 -20 67 43 -26 23 28 -62 -49 22 -18 -31 57 53 -20 13 38 -49 -60 17 -11 -40 45 61 -16 6 43 -38 -65 10 -3 -46 32 67 -6 1 50 -22 -68 3 4 -48 17 70 3 -4 49 -8 -72 -6 7 -51 1 71 9 -11 50 7 -69 -14 9 -50 -14 67 20 -14 48 21 -65 -25 13 -47 -27 63 29 -16 44 35 -57 -32 16 -43 -38 54 34 -15 38 44 -47 -39 17 -36 -48 43 42 -15 34 53 -38 -45 14 -32 -58 34 47 -14 28 60 -25 -50 11 -22 -63 20 50 -12 21 64 -13 -49 10 -15 -68 8 52 -8 11 68 0 -51 7 -9 -68 -5 49 -5 5 70 14 -50 4 -1 -70 -18 48 -4 -2 71 23 -46 3 5 -68 -29 44 0 -10 66 36 -41 0 10 -65 -40 39 4 -13 63 43 -37 -5 17 -62 -49 33 6 -19 56 52 -29 -6 22 -53 -56 28 7 -25 50 61 -23 -8 25 -45 -61 20 9 -29 43 65 -16 -9 31 -41 -67 12 9 -32 34 69 -10 -11 36 -31 -71 7 10 -36 26 71 -3 -12 39 -23 -71 -1 11 -41 18 73 4 -11 43 -14 -74 -7 11 -44 9 72 11 -13 44 -3 -72 -12 11 -44 -1 71 14 -11 45 4 -68 -17 11 -47 -9 65 20 -12 49 15 -64 -21 12 -48 -19 62 21 -9 48 22 -61 -25 12 -48 -28 57 26 -13 49 31 -56 -26 12 -49 -34 52 26 -13 48 39 -51 -26 12 -50 -40 48 28 -15 50 45 -43 -27 14 -47 -49 39 28 -15 47 50 -38 -27 15 -46 -55 33 25 -18 45 55 -31 -23 16 -44 -59 27 24 -19 44 60 -25 -23 21 -41 -63 22 20 -23 40 63 -19 -20 22 -39 -67 16 20 -23 38 66 -12 -18 27 -37 -66 12 16 -28 33 68 -8 -14 31 -32 -69 6 13 -32 26 70 -6 -11 34 -27 -68 2 9 -36 24 70 -2 -8 40 -21 -69 -1 7 -41 20 69 2 -6 41 -17 -68 -2 3 -45 15 67 2 -2 49 -13 -65 -4 1 -49 9 63 3 2 52 -10 -65 -5 0 -55 5 63 4 2 54 -2 -58 -4 -2 -59 2 58 1 4 59 4 -56 0 -5 -62 -5 53 1 5 65 6 -50 1 -5 -65 -8 50 -4 4 66 9 -46 4 -6 -68 -12 45 -7 6 68 15 -42 7 -6 -69 -15 40 -9 6 70 20 -36 13 -4 -68 -18 35 -15 4 70 18 -31 18 -4 -69 -20 28 -19 2 70 19 -26 24 -2 -73 -21 24 -25 0 73 22 -23 30 0 -68 -20 19 -31 -2 68 20 -17 37 1 -70 -19 13 -38 -2 69 20 -12 42 4 -69 -17 11 -44 -5 65 17 -8 48 8 -63 -16 5 -49 -8 61 13 -6 53 7 -61 -14 2 -56 -10 57 11 0 59 11 -55 -8 0 -61 -11 53 3 1 61 13 -49 -1 -5 -64 -12 49 -1 6 66 14 -45 4 -8 -69 -12 40 -9 7 68 14 -38 10 -8 -70 -12 32 -15 9 72 12 -32 15 -11 -71 -12 29 -21 12 72 10 -26 24 -12 -70 -12 21 -27 14 72 8 -19 32 -14 -72 -9 14 -37 14 69 7 -11 39 -14 -70 -7 7 -42 15 66 4 0 44 -14 -67 -2 0 -47 17 63 2 4 50 -17 -61 1 -9 -52 16 57 -3 14 54 -17 -56 5 -16 -56 17 48 -7 20 56 -19 -47 10 -22 -60 18 42 -10 28 59 -18 -38 14 -31 -61 19 32 -15 33 62 -17 -27 18 -39 -63 17 22 -19 40 64 -19 -18 21 -45 -60 18 12 -22 44 59 -17 -7 23 -50 -57 17 2 -25 49 54 -17 3 25 -51 -51 17 -11 -28 51 47 -16 17 28 -54 -46 14 -23 -28 53 41 -13 29 29 -54 -38 11 -34 -27 54 35 -10 39 28 -55 -29 9 -45 -26 55 24 -6 49 25 -50 -18 6 -54 -24 53 14 -2 58 23 -48 -8 0 -61 -22 46 2 1 65 18 -41 0 -5 -67 -17 38 -7 7 69 16 -35 12 -10 -70 -10 29 -18 12 70 10 -26 24 -16 -70 -4 19 -27 17 70 4 -16 30 -24 -67 -1 8 -35 25 66 -1 -4 37 -30 -64 2 -5 -40 29 58 -4 12 43 -32 -57 8 -17 -43 35 50 -8 24 46 -37 -46 9 -30 -44 38 40 -10 37 46 -40 -33 10 -42 -44 39 27 -10 48 40 -40 -19 9 -52 -39 39 14 -9 57 35 -34 -7 7 -61 -33 33 -1 -5 64 28 -31 6 1 -66 -25 28 -16 1 67 23 -24 21 -3 -70 -18 19 -26 7 71 13 -14 33 -10 -67 -9 9 -36 15 66 5 -3 41 -19 -62 -2 -3 -45 22 59 -1 14 48 -25 -54 5 -18 -50 28 49 -8 26 50 -32 -41 9 -35 -48 31 34 -8 39 49 -33 -26 11 -46 -46 33 18 -8 52 43 -33 -11 9 -56 -39 29 2 -6 61 35 -31 4 4 -65 -29 28 -12 -2 67 26 -24 21 -1 -66 -22 19 -28 7 68 15 -13 34 -10 -68 -9 8 -38 14 66 7 -2 42 -19 -60 0 -7 -47 23 56 -3 16 48 -27 -49 4 -23 -48 30 44 -8 33 46 -30 -36 10 -39 -47 34 28 -10 45 44 -36 -18 10 -53 -41 35 8 -7 56 36 -34 -1 4 -63 -33 32 -9 -2 66 25 -27 15 -6 -67 -18 22 -21 8 69 15 -15 28 -12 -67 -6 8 -33 18 64 3 1 38 -24 -60 1 -7 -39 29 55 -5 18 43 -33 -49 7 -26 -42 38 41 -8 33 39 -39 -34 8 -44 -38 43 24 -7 49 35 -42 -15 6 -57 -29 39 5 0 59 26 -34 5 -2 -62 -19 30 -12 9 70 13 -26 18 -16 -67 -7 18 -27 23 68 3 -11 29 -28 -65 3 0 -33 34 57 -5 9 34 -40 -51 10 -18 -34 45 44 -9 29 32 -47 -36 8 -37 -29 49 26 -7 46 26 -48 -19 3 -54 -21 49 9 3 58 12 -42 -1 -10 -63 -7 37 -9 17 64 2 -32 14 -23 -65 4 24 -19 31 61 -9 -13 24 -40 -60 14 3 -23 44 54 -14 8 23 -50 -46 15 -21 -22 53 40 -12 31 16 -59 -29 8 -38 -11 57 21 -4 47 6 -57 -11 -4 -52 1 51 4 13 58 -7 -47 3 -21 -56 12 39 -8 29 58 -17 -30 13 -40 -56 22 18 -14 45 51 -23 -8 12 -56 -45 22 -4 -11 57 36 -23 15 5 -63 -28 16 -23 -1 65 20 -11 34 -9 -64 -11 3 -39 15 61 5 6 44 -19 -55 1 -17 -46 26 46 -6 28 45 -33 -38 7 -38 -43 35 27 -8 46 40 -38 -15 6 -56 -32 34 4 0 62 24 -33 6 -7 -65 -18 25 -17 15 70 9 -19 22 -22 -68 -1 7 -29 30 61 -2 2 29 -36 -55 8 -15 -30 45 46 -7 26 29 -48 -34 8 -36 -25 50 25 -3 48 18 -49 -15 -2 -53 -11 47 4 11 59 2 -40 3 -18 -60 5 31 -12 29 60 -11 -23 16 -39 -57 15 8 -16 47 54 -17 1 17 -55 -43 19 -14 -11 60 32 -14 25 4 -63 -23 10 -35 2 63 13 0 44 -8 -58 -4 -11 -49 19 50 -2 22 47 -24 -42 5 -33 -46 31 30 -5 44 43 -32 -18 6 -54 -36 33 5 -2 62 27 -29 6 -6 -63 -19 25 -17 15 67 9 -16 24 -21 -65 -2 5 -28 32 58 -6 7 29 -42 -49 6 -21 -31 48 40 -7 33 24 -50 -29 6 -42 -17 51 17 0 53 10 -46 -4 -10 -60 -2 40 -3 19 59 -8 -32 11 -33 -58 14 20 -14 44 53 -18 -9 13 -50 -45 19 -8 -11 58 36 -18 20 4 -61 -24 12 -31 2 62 15 -3 39 -12 -58 -5 -9 -43 22 53 -2 19 46 -30 -41 6 -34 -41 35 29 -5 46 34 -36 -16 2 -54 -28 37 3 4 63 19 -31 9 -14 -65 -9 26 -19 24 63 0 -11 25 -35 -58 7 -2 -26 44 49 -9 15 23 -51 -38 7 -29 -19 54 26 -6 41 9 -55 -14 -4 -50 0 52 4 15 55 -8 -40 4 -25 -55 18 33 -10 39 50 -23 -16 11 -49 -43 28 4 -4 60 36 -23 9 1 -63 -24 17 -24 9 64 13 -11 32 -19 -61 -4 -4 -35 30 53 -4 18 38 -39 -42 5 -32 -30 44 30 -5 45 23 -46 -15 -1 -54 -14 43 4 11 60 5 -36 7 -23 -60 7 25 -13 35 58 -11 -10 18 -47 -49 17 -4 -14 55 39 -14 19 8 -60 -26 7 -31 3 61 14 -2 41 -12 -57 -5 -12 -45 23 48 -3 26 43 -29 -36 4 -40 -40 36 21 -3 50 30 -36 -6 -3 -61 -21 32 -8 13 63 9 -21 17 -24 -63 1 11 -21 37 55 -9 6 23 -47 -47 10 -20 -20 55 34 -7 32 13 -59 -18 0 -45 -1 52 7 11 50 -10 -46 1 -24 -51 20 33 -7 37 47 -26 -19 5 -52 -38 28 4 -1 61 27 -23 11 -7 -63 -18 16 -23 18 63 5 -3 28 -30 -56 3 -11 -31 39 46 -5 26 27 -47 -30 5 -40 -18 49 17 5 50 7 -45 -5 -14 -57 1 38 -6 28 55 -14 -26 9 -41 -51 19 8 -10 54 43 -21 7 5 -60 -27 16 -20 6 63 13 -8 33 -18 -61 -7 -8 -37 29 50 -3 23 37 -39 -37 4 -38 -29 42 21 0 49 19 -43 -7 -9 -58 -5 36 -5 20 60 -3 -24 12 -35 -56 13 9 -14 49 48 -16 9 12 -56 -34 13 -25 -3 59 21 -4 33 -8 -60 -8 -8 -40 22 50 1 23 42 -32 -37 4 -38 -33 37 19 0 51 27 -38 -6 -7 -60 -14 30 -6 21 61 1 -19 14 -34 -58 8 4 -18 46 48 -11 14 15 -55 -34 10 -27 -7 57 18 0 40 -5 -55 -6 -10 -45 19 43 -2 28 43 -27 -32 4 -42 -39 33 14 -1 55 28 -31 0 -9 -63 -14 22 -17 20 62 2 -10 21 -33 -55 6 -5 -22 47 45 -8 21 16 -55 -29 6 -37 -6 52 16 7 46 -9 -47 -2 -20 -51 20 36 -4 35 46 -25 -19 3 -49 -37 29 5 1 60 23 -24 11 -14 -65 -9 12 -21 28 57 0 3 25 -40 -50 7 -21 -22 47 34 -5 37 11 -53 -16 -6 -49 1 47 5 20 51 -11 -35 3 -33 -50 24 20 -5 50 41 -26 -3 0 -59 -26 21 -14 10 63 14 -11 21 -24 -59 0 -4 -28 39 48 -6 24 25 -46 -35 1 -39 -14 50 16 5 48 3 -44 -5 -17 -52 12 34 -5 34 50 -19 -17 7 -52 -41 22 -3 -2 60 26 -18 17 -10 -61 -13 8 -28 25 58 2 11 30 -37 -45 5 -26 -26 46 28 -2 41 15 -48 -12 -8 -51 -2 40 2 25 54 -11 -24 9 -40 -49 19 9 -7 55 37 -20 11 -1 -61 -22 13 -23 12 61 10 0 30 -29 -53 0 -19 -32 40 39 -1 37 23 -45 -21 -2 -49 -9 44 7 15 56 -4 -32 5 -32 -55 14 16 -8 48 44 -19 2 4 -59 -29 15 -20 8 61 14 -2 30 -21 -57 -1 -13 -34 35 41 -3 33 27 -44 -27 1 -46 -17 44 10 10 56 2 -34 5 -28 -55 11 20 -10 43 46 -17 0 6 -56 -35 16 -17 3 61 19 -5 30 -18 -56 -4 -8 -33 32 45 -1 29 30 -41 -26 1 -46 -16 42 11 11 56 3 -36 3 -26 -55 8 22 -10 40 49 -17 -1 8 -55 -34 16 -17 4 61 18 -5 31 -18 -57 -3 -12 -33 32 42 -1 28 30 -40 -27 -1 -46 -18 41 9 10 54 4 -33 3 -26 -56 10 18 -8 43 48 -17 1 6 -57 -32 16 -18 5 61 16 -3 31 -21 -54 -3 -13 -33 35 40 -2 34 26 -42 -22 -4 -48 -12 42 5 16 57 1 -30 5 -32 -54 14 13 -9 48 43 -17 8 2 -57 -28 13 -22 12 60 10 2 31 -27 -51 0 -21 -33 38 35 -1 40 22 -43 -16 -5 -53 -8 36 0 22 56 -6 -23 10 -38 -48 16 5 -7 54 34 -15 16 -5 -61 -17 5 -28 19 58 4 11 34 -34 -42 2 -32 -27 42 27 1 47 15 -41 -7 -16 -55 3 31 -4 32 53 -15 -11 6 -49 -40 19 -8 1 59 24 -11 26 -14 -60 -8 -7 -31 33 49 0 24 28 -41 -32 -1 -43 -17 44 11 11 53 -1 -34 3 -28 -52 13 18 -7 46 43 -21 3 2 -58 -29 15 -18 12 58 11 0 29 -29 -50 1 -19 -29 39 32 -1 38 16 -45 -16 -9 -50 1 39 -1 27 51 -13 -24 7 -43 -42 20 4 -1 56 25 -17 14 -12 -58 -11 1 -26 30 52 1 16 29 -43 -37 2 -36 -14 46 16 9 49 0 -40 -2 -24 -51 14 24 -4 42 41 -20 -4 0 -58 -25 17 -15 13 60 11 -3 28 -31 -53 0 -16 -23 45 35 -2 36 15 -48 -14 -9 -49 5 43 0 26 48 -20 -24 6 -45 -38 25 4 4 57 23 -20 14 -17 -58 -4 3 -24 34 50 -4 18 22 -46 -32 1 -36 -7 49 13 12 48 -9 -39 0 -32 -44 22 23 -2 48 33 -27 1 -7 -60 -15 18 -15 24 55 1 1 22 -41 -46 4 -21 -15 50 26 1 40 -1 -49 -9 -19 -44 19 37 -1 38 39 -28 -16 -2 -55 -27 25 -4 16 60 6 -14 16 -33 -54 5 -8 -17 47 38 -5 28 6 -54 -17 -6 -42 11 46 5 22 40 -26 -30 1 -44 -29 31 8 9 57 14 -26 8 -25 -57 2 7 -14 42 46 -7 14 9 -54 -28 2 -33 7 52 9 13 39 -23 -41 -1 -34 -32 34 20 3 54 18 -33 1 -19 -58 -1 19 -13 36 50 -10 2 9 -53 -33 9 -23 4 56 16 5 36 -20 -48 -3 -26 -32 35 30 3 45 22 -37 -10 -14 -56 -4 27 -7 32 52 -9 -8 7 -50 -40 14 -14 3 59 19 -4 29 -19 -52 -2 -14 -31 36 35 0 39 21 -41 -15 -11 -53 -5 34 0 28 51 -12 -15 5 -48 -40 15 -7 2 58 21 -10 24 -20 -57 -6 -9 -29 34 40 -1 32 21 -43 -20 -9 -48 -2 40 1 25 50 -12 -21 3 -44 -42 19 -1 2 56 21 -14 18 -21 -55 -4 -5 -26 38 43 0 27 17 -47 -24 -5 -42 0 42 4 22 48 -18 -27 2 -42 -36 24 6 3 57 19 -18 15 -22 -57 -1 0 -22 41 44 -4 24 14 -49 -23 -3 -41 4 46 5 23 44 -22 -30 0 -44 -34 28 7 8 57 15 -21 10 -26 -56 -1 2 -14 45 46 -4 21 8 -54 -24 -5 -36 10 48 5 20 40 -28 -30 -1 -42 -28 32 8 10 54 8 -24 6 -30 -54 6 4 -10 47 39 -10 17 -1 -57 -18 -2 -35 18 49 5 24 33 -33 -29 -3 -44 -21 37 10 16 56 1 -25 8 -35 -51 13 3 -5 56 32 -11 20 -9 -58 -15 -3 -31 26 48 0 24 25 -38 -25 -6 -45 -8 39 6 22 51 -10 -24 6 -41 -41 18 -1 3 58 23 -12 18 -18 -56 -7 -8 -26 37 42 0 28 16 -46 -19 -9 -46 -1 41 2 28 47 -17 -23 1 -49 -33 22 -3 8 59 14 -11 18 -29 -54 2 -13 -20 45 35 -2 34 4 -50 -15 -13 -43 14 35 0 34 40 -24 -15 -3 -52 -22 25 -5 18 58 5 -7 16 -40 -47 6 -15 -7 54 25 2 36 -9 -48 -8 -20 -38 28 31 2 42 26 -33 -7 -14 -55 -9 23 -7 32 52 -7 -1 8 -50 -36 8 -23 6 54 13 7 33 -25 -44 -3 -31 -27 36 22 5 48 10 -32 -2 -24 -52 6 16 -8 45 42 -14 8 -3 -57 -21 4 -27 22 52 4 16 27 -39 -33 0 -41 -13 42 12 15 47 -7 -31 2 -37 -42 19 7 2 56 26 -12 14 -17 -56 -6 -3 -22 38 41 -1 30 15 -50 -20 -9 -42 6 39 3 27 41 -22 -20 -2 -48 -28 22 -2 15 59 8 -8 15 -36 -49 3 -16 -11 51 27 2 34 -7 -48 -8 -20 -38 26 29 5 45 27 -31 -6 -14 -55 -9 21 -9 34 51 -6 3 8 -54 -34 5 -26 6 52 9 11 34 -28 -39 -3 -35 -25 35 16 9 50 7 -30 5 -31 -50 10 8 -5 52 35 -12 17 -9 -56 -12 -6 -28 32 44 2 28 22 -41 -22 -8 -45 -4 36 2 30 47 -15 -14 3 -48 -33 19 -10 12 58 11 -3 21 -34 -48 1 -21 -16 47 26 5 39 -3 -43 -5 -25 -46 19 25 1 48 30 -24 0 -13 -57 -9 11 -13 36 49 -4 11 11 -52 -28 0 -35 7 47 8 20 38 -26 -28 -4 -44 -24 30 5 16 55 3 -18 7 -39 -48 11 -6 -3 54 27 -4 26 -14 -52 -8 -17 -33 33 32 3 41 17 -38 -8 -17 -52 3 25 -3 41 45 -16 1 -3 -54 -24 8 -20 20 53 5 13 25 -42 -33 -1 -36 -9 45 12 19 46 -9 -28 1 -42 -36 21 4 8 58 17 -12 16 -28 -53 -2 -11 -17 44 34 -1 33 1 -49 -11 -18 -43 19 31 3 42 30 -27 -6 -13 -55 -10 18 -11 33 49 -6 7 10 -50 -29 3 -32 9 48 8 19 33 -30 -32 -4 -41 -21 34 7 16 53 -1 -20 6 -37 -43 9 -4 2 55 22 -4 23 -21 -52 -5 -20 -27 37 29 6 42 10 -40 -5 -23 -50 9 19 -2 46 35 -20 4 -11 -56 -16 6 -22 29 49 0 19 15 -46 -25 -6 -38 2 41 6 26 43 -21 -21 -4 -49 -26 23 -4 19 55 6 -6 13 -41 -43 3 -20 -4 51 21 8 38 -18 -41 -3 -31 -32 31 16 8 52 14 -29 3 -30 -53 5 5 -6 49 35 -9 20 -10 -56 -12 -9 -28 31 40 3 35 18 -40 -14 -15 -50 3 27 -2 37 46 -15 0 -2 -54 -22 8 -18 25 52 3 13 20 -40 -31 -4 -39 -4 42 9 21 44 -20 -25 -2 -43 -31 23 0 15 56 9 -9 16 -37 -44 2 -18 -8 51 21 7 36 -13 -43 -5 -30 -34 29 19 6 50 14 -25 4 -26 -51 4 6 -6 49 34 -7 20 -7 -53 -10 -12 -30 30 37 4 38 18 -37 -15 -15 -49 2 26 -2 39 43 -15 2 -3 -56 -17 4 -21 25 50 3 18 20 -44 -27 -5 -39 0 40 5 27 42 -18 -18 -5 -49 -25 20 -6 20 54 7 0 15 -42 -38 1 -25 -2 50 17 12 39 -19 -37 -3 -38 -29 32 9 13 52 7 -18 9 -38 -47 7 -5 -1 53 23 0 27 -19 -46 -7 -24 -27 36 26 9 46 8 -33 -3 -30 -48 12 12 0 51 29 -14 12 -16 -54 -10 -7 -24 37 37 1 31 8 -42 -13 -18 -44 13 29 2 42 33 -23 -2 -12 -56 -12 10 -12 37 47 -3 17 6 -50 -23 -7 -34 15 43 5 31 32 -28 -16 -8 -51 -10 23 -4 32 48 -9 1 3 -51 -28 3 -23 14 53 8 17 27 -33 -29 -5 -42 -7 35 6 25 47 -9 -15 0 -48 -32 14 -11 14 54 10 5 19 -37 -41 -1 -28 -9 46 15 16 42 -15 -29 -3 -43 -31 22 3 13 55 7 -12 11 -38 -47 4 -16 -6 50 21 7 35 -19 -41 -5 -35 -30 33 15 11 50 7 -23 4 -33 -46 10 -2 1 52 24 -2 23 -21 -48 -4 -22 -22 39 27 8 44 4 -35 -4 -30 -45 15 10 4 52 24 -13 12 -23 -52 -5 -10 -17 44 32 3 34 -1 -43 -10 -23 -40 20 23 4 48 22 -22 3 -24 -54 0 4 -9 45 35 -3 23 -7 -49 -11 -17 -32 27 34 6 41 19 -33 -5 -22 -51 4 15 -3 47 36 -13 13 -10 -55 -14 -5 -24 34 39 4 33 10 -43 -13 -20 -45 12 27 2 42 33 -20 1 -16 -55 -11 2 -15 39 40 -1 25 4 -48 -16 -13 -37 17 34 3 38 25 -28 -6 -17 -54 -4 12 -8 42 43 -5 13 -2 -53 -18 -7 -29 26 40 4 33 20 -37 -13 -17 -50 3 23 -1 40 37 -16 4 -11 -54 -15 3 -20 33 45 2 27 10 -45 -18 -14 -40 12 32 1 42 33 -24 -4 -13 -54 -9 11 -11 38 43 -4 18 3 -51 -17 -10 -33 21 37 4 38 25 -33 -11 -16 -53 -3 17 -5 43 41 -10 10 -5 -53 -15 -3 -26 30 41 4 31 14 -41 -15 -18 -45 9 26 2 44 33 -17 3 -13 -56 -12 3 -15 37 42 0 27 4 -48 -14 -17 -39 19 29 4 42 26 -26 -2 -21 -53 -3 8 -7 42 39 -5 19 -6 -52 -12 -14 -28 29 34 6 42 15 -35 -7 -22 -51 8 15 -4 49 33 -12 13 -17 -54 -7 -10 -20 39 33 5 36 3 -42 -9 -24 -39 20 18 5 49 22 -20 6 -26 -53 0 -5 -8 47 31 2 29 -10 -44 -7 -27 -31 30 22 9 48 11 -25 1 -33 -47 9 0 1 52 24 -1 22 -23 -47 -4 -24 -20 40 20 11 43 -2 -31 -1 -37 -36 19 6 10 53 14 -7 14 -35 -43 0 -21 -6 47 20 12 37 -17 -34 -6 -40 -26 26 5 18 51 3 -9 7 -43 -39 4 -18 7 52 16 14 29 -32 -33 -6 -38 -10 34 7 24 46 -10 -13 -3 -50 -26 13 -13 22 53 6 13 15 -42 -30 -5 -36 3 40 6 30 36 -23 -13 -8 -51 -15 16 -7 34 47 -4 10 2 -50 -22 -7 -30 20 41 7 34 25 -34 -11 -16 -49 0 20 -2 42 37 -10 10 -11 -54 -11 -5 -21 34 37 5 33 8 -40 -8 -24 -43 16 19 5 47 24 -16 5 -24 -53 -1 -7 -10 47 30 4 33 -9 -43 -5 -29 -31 30 17 12 50 9 -20 4 -37 -44 7 -7 5 52 18 3 24 -28 -40 -4 -32 -15 39 12 18 45 -9 -20 -3 -46 -31 14 -7 18 53 6 7 14 -42 -33 -5 -32 3 42 12 26 35 -25 -19 -9 -49 -13 19 -7 33 51 -5 8 0 -51 -22 -5 -29 21 41 6 32 18 -37 -14 -16 -48 5 19 1 45 32 -14 9 -15 -53 -10 -6 -18 40 34 5 35 1 -42 -10 -26 -38 21 17 8 50 15 -18 5 -33 -48 2 -11 -4 51 23 7 30 -21 -39 -7 -35 -20 32 13 18 49 -4 -15 -1 -45 -35 10 -12 16 53 6 12 18 -38 -31 -5 -39 -1 37 7 31 39 -20 -11 -9 -52 -14 10 -10 35 45 -1 17 3 -49 -22 -12 -33 23 34 5 40 22 -30 -6 -25 -50 5 10 -2 47 30 -6 17 -18 -50 -7 -18 -22 39 23 11 42 -3 -34 -3 -37 -38 19 3 13 55 12 -6 13 -38 -40 -1 -25 1 46 14 20 33 -24 -27 -9 -46 -17 27 -2 29 47 -5 0 0 -51 -25 0 -23 22 43 6 28 17 -39 -16 -17 -45 7 22 2 43 31 -15 5 -19 -52 -9 -6 -15 44 34 4 33 -8 -41 -10 -29 -33 25 16 11 50 9 -15 5 -38 -42 5 -12 5 52 16 12 25 -28 -33 -6 -38 -11 36 5 29 45 -12 -9 -4 -50 -21 8 -15 28 46 3 19 9 -44 -20 -15 -39 15 30 5 42 26 -25 -4 -23 -50 0 2 -5 47 29 0 25 -16 -46 -9 -28 -24 34 20 16 46 1 -22 -1 -40 -37 13 -5 14 52 12 4 17 -38 -32 -6 -35 -1 40 9 30 36 -23 -13 -12 -53 -13 12 -7 36 44 -3 17 -2 -50 -15 -15 -29 27 31 7 40 15 -29 -2 -30 -46 9 3 4 51 20 -3 19 -27 -44 -5 -27 -11 42 16 18 39 -13 -23 -6 -47 -23 18 -5 24 49 2 6 6 -49 -27 -5 -31 18 37 6 33 22 -30 -10 -21 -49 2 14 -1 46 32 -7 15 -18 -50 -8 -17 -18 41 25 11 40 -7 -32 -5 -37 -33 21 3 19 52 6 -1 8 -43 -35 -1 -28 10 46 8 27 28 -30 -18 -13 -48 -4 20 -2 41 38 -8 11 -11 -51 -12 -10 -24 35 31 9 39 3 -36 -7 -33 -36 18 7 13 55 13 -7 12 -35 -40 -2 -24 2 45 13 22 30 -27 -24 -10 -47 -10 22 -1 36 43 -7 7 -7 -54 -17 -7 -23 33 36 8 33 8 -37 -10 -28 -40 16 11 8 51 16 -10 13 -34 -42 -2 -21 0 48 13 17 32 -24 -27 -11 -45 -14 23 0 31 46 -8 3 -3 -52 -19 -3 -24 31 37 8 34 7 -35 -9 -28 -41 16 13 9 52 18 -8 10 -35 -44 -2 -19 -4 45 15 18 33 -23 -28 -10 -44 -13 25 1 33 45 -5 5 -4 -51 -19 -4 -24 28 38 8 34 10 -36 -9 -26 -42 14 11 8 50 19 -9 12 -34 -44 -1 -21 -1 47 17 18 35 -24 -25 -9 -46 -13 22 -2 34 45 -6 5 -6 -52 -18 -7 -25 31 35 9 35 7 -34 -8 -29 -40 15 10 10 52 16 -5 12 -36 -40 -2 -24 2 45 13 20 32 -22 -21 -11 -47 -10 19 -3 35 41 -6 12 -8 -50 -14 -12 -23 32 31 9 38 2 -31 -4 -34 -38 16 2 13 54 11 0 12 -40 -35 -4 -28 5 41 9 30 30 -27 -14 -16 -50 -5 15 -3 42 36 -5 15 -14 -49 -9 -18 -22 36 22 11 42 -2 -26 -6 -41 -34 16 -3 20 52 7 6 10 -45 -29 -7 -32 13 40 6 35 25 -28 -7 -22 -50 1 6 -3 48 28 -1 21 -21 -44 -7 -27 -16 40 16 22 43 -10 -17 -5 -46 -21 12 -8 28 48 2 15 6 -46 -19 -15 -34 20 28 9 45 16 -23 -2 -32 -45 5 -6 4 52 20 6 23 -31 -34 -8 -36 -7 35 9 33 40 -16 -8 -11 -53 -14 3 -12 38 37 2 25 -5 -41 -10 -28 -31 28 18 15 49 5 -13 1 -44 -33 5 -14 15 50 10 19 19 -36 -22 -14 -41 7 26 5 40 27 -15 5 -23 -49 -2 -8 -7 46 25 11 33 -18 -33 -8 -40 -18 28 4 27 45 -6 0 -4 -49 -21 -3 -20 30 37 6 33 8 -36 -11 -29 -39 14 11 12 51 14 -5 11 -38 -39 -3 -24 7 44 11 25 29 -26 -15 -15 -48 -2 16 2 43 34 -5 13 -17 -51 -10 -19 -17 37 21 14 39 -9 -26 -6 -45 -26 18 -5 25 48 2 12 3 -47 -19 -12 -32 24 31 10 43 14 -27 -3 -31 -43 8 -1 7 51 17 9 20 -34 -34 -7 -34 0 35 9 35 36 -18 -6 -16 -53 -7 1 -8 44 32 5 26 -14 -42 -8 -31 -22 30 12 21 47 -4 -10 -3 -48 -26 4 -18 25 43 6 24 8 -39 -15 -24 -38 17 18 10 48 14 -11 6 -36 -40 1 -18 6 47 14 21 25 -30 -21 -15 -44 -2 19 2 42 34 -9 10 -19 -49 -6 -15 -15 41 22 16 37 -14 -27 -9 -45 -21 18 -2 29 45 -1 8 -1 -49 -18 -12 -27 29 29 11 43 8 -28 -4 -37 -39 10 0 14 51 11 9 14 -38 -28 -9 -35 8 35 7 39 25 -23 -3 -26 -49 1 -3 -3 46 23 7 23 -22 -36 -10 -38 -12 32 7 30 42 -12 -4 -10 -52 -13 -2 -14 38 33 6 31 -7 -38 -8 -35 -28 23 8 21 50 1 -5 1 -48 -28 -4 -22 22 42 7 31 12 -35 -12 -28 -42 12 9 10 51 16 -4 12 -37 -37 -4 -27 5 42 11 29 30 -26 -12 -19 -50 -3 10 -1 45 29 -1 22 -22 -44 -7 -29 -13 37 13 25 41 -13 -12 -9 -50 -17 6 -11 35 39 3 24 -6 -44 -11 -27 -27 28 15 18 49 1 -12 -1 -47 -28 4 -16 22 44 8 25 11 -37 -12 -25 -37 15 15 10 49 16 -9 8 -36 -39 -3 -22 8 44 11 26 26 -29 -15 -19 -47 0 13 2 46 29 -3 15 -22 -43 -6 -27 -8 38 15 22 37 -18 -16 -13 -49 -14 9 -7 40 36 0 21 -11 -45 -10 -26 -22 30 16 20 46 -4 -13 -5 -49 -24 3 -17 28 43 6 26 4 -39 -13 -27 -34 22 14 14 51 9 -8 5 -43 -34 -3 -21 14 42 10 29 17 -32 -13 -24 -46 8 11 6 49 20 -2 12 -33 -39 -6 -27 2 39 11 29 30 -22 -12 -16 -47 -3 6 -2 45 29 2 21 -24 -42 -8 -32 -12 34 9 28 41 -11 -7 -12 -48 -14 1 -12 39 33 7 29 -12 -39 -11 -36 -23 25 8 24 45 -3 -1 -2 -48 -23 -5 -20 30 34 8 33 4 -31 -7 -35 -35 18 3 16 51 7 4 9 -44 -27 -10 -30 17 33 9 39 15 -24 -4 -31 -41 7 -5 10 50 13 11 19 -36 -28 -13 -35 8 30 9 42 25 -18 1 -26 -47 -2 -10 1 47 18 16 26 -26 -26 -13 -43 -2 23 2 44 34 -7 10 -19 -48 -8 -19 -9 41 20 19 36 -16 -20 -10 -49 -14 14 -4 37 39 -1 16 -11 -46 -13 -25 -20 32 14 21 44 -8 -12 -6 -49 -22 4 -13 34 40 4 26 -3 -41 -10 -28 -29 22 11 18 48 3 -4 2 -45 -27 -4 -21 26 38 8 35 8 -32 -8 -32 -37 15 3 16 50 11 5 9 -43 -27 -9 -30 15 34 10 40 16 -24 -3 -32 -42 5 -6 10 49 16 13 18 -37 -25 -13 -37 6 26 6 44 24 -17 6 -28 -45 -2 -16 2 45 18 20 27 -27 -22 -16 -46 -2 16 4 45 29 -6 15 -25 -42 -9 -27 -6 39 15 26 33 -19 -13 -14 -49 -9 4 -4 44 33 4 24 -19 -40 -11 -34 -14 32 11 31 40 -11 -2 -11 -49 -13 -8 -13 39 27 9 33 -12 -31 -11 -42 -18 21 0 32 44 -3 10 -7 -49 -14 -19 -22 33 22 15 42 -6 -20 -6 -43 -23 11 -6 29 41 4 21 -4 -43 -12 -25 -28 27 16 19 47 1 -9 -3 -45 -26 -1 -18 26 40 10 31 4 -32 -11 -34 -34 17 4 19 48 6 4 5 -44 -25 -11 -27 20 31 11 39 9 -24 -3 -38 -39 7 -7 16 48 7 16 11 -39 -21 -17 -35 14 21 10 48 13 -12 5 -38 -36 -3 -21 15 43 12 29 19 -31 -13 -24 -43 10 9 9 51 14 1 13 -36 -33 -9 -30 10 35 11 38 23 -20 -4 -29 -45 2 -6 7 48 17 15 21 -34 -25 -17 -39 5 22 8 45 22 -10 7 -31 -45 -3 -19 3 43 12 26 26 -26 -16 -19 -46 1 9 3 46 25 2 17 -30 -37 -9 -35 -1 34 10 35 31 -18 -2 -23 -47 -4 -9 1 45 20 14 27 -26 -24 -15 -43 -4 19 4 42 31 -7 11 -24 -44 -7 -23 -4 40 15 28 33 -21 -14 -16 -48 -6 6 -3 43 27 4 22 -23 -36 -8 -37 -6 29 7 36 33 -11 2 -18 -49 -7 -11 -6 43 18 17 30 -19 -24 -13 -45 -8 15 2 41 32 -3 18 -22 -42 -10 -27 -4 35 11 28 34 -13 -8 -16 -48 -7 1 -7 45 28 10 27 -21 -30 -12 -39 -11 25 4 38 36 -8 8 -18 -47 -9 -20 -8 40 17 22 34 -18 -16 -15 -48 -11 8 -2 43 30 4 24 -20 -39 -9 -33 -11 30 8 33 36 -11 1 -18 -49 -9 -12 -8 41 21 16 31 -20 -24 -13 -44 -10 15 -1 40 33 -2 17 -19 -41 -9 -30 -11 35 10 28 37 -15 -5 -19 -52 -9 -3 -4 44 23 12 29 -22 -29 -13 -41 -9 21 2 39 32 -4 11 -22 -47 -9 -24 -7 39 15 28 34 -19 -13 -17 -48 -7 1 -2 45 24 7 25 -22 -34 -12 -35 -8 25 7 39 33 -10 5 -21 -46 -9 -16 -5 42 18 22 32 -21 -17 -17 -47 -4 7 -2 46 26 3 20 -26 -38 -9 -35 -2 31 9 37 30 -15 0 -26 -47 -4 -14 -1 45 17 20 27 -25 -18 -17 -44 0 10 4 46 25 0 17 -29 -36 -8 -31 2 34 10 37 26 -18 -2 -26 -45 -2 -9 4 46 17 19 24 -31 -21 -17 -42 5 13 6 46 23 -2 13 -34 -36 -7 -29 7 34 10 38 22 -22 -3 -30 -43 2 -7 9 48 14 16 16 -34 -21 -19 -40 11 17 9 49 17 -5 7 -37 -33 -7 -27 13 36 12 34 16 -26 -4 -33 -38 8 -7 15 48 12 17 11 -38 -20 -20 -35 15 16 14 48 9 -6 2 -41 -30 -6 -23 21 35 9 38 8 -27 -8 -37 -34 11 -5 20 48 6 17 2 -43 -16 -23 -29 23 17 19 46 3 -4 -2 -46 -23 -5 -17 28 32 13 37 -3 -28 -9 -40 -26 15 -3 28 44 3 18 -4 -42 -15 -28 -22 27 13 24 42 -6 -5 -8 -51 -18 -7 -12 37 27 14 34 -9 -26 -10 -44 -15 14 -1 36 36 0 17 -14 -42 -12 -31 -14 31 12 31 38 -11 -2 -17 -51 -9 -12 -7 43 22 19 30 -22 -21 -17 -44 -6 11 3 44 29 2 17 -27 -37 -10 -34 0 32 7 38 27 -14 0 -26 -46 -3 -12 2 44 14 23 24 -29 -17 -21 -45 5 8 10 47 18 2 13 -36 -30 -11 -33 11 29 11 43 19 -17 0 -37 -37 1 -15 16 41 10 28 12 -33 -11 -29 -36 11 3 18 49 9 8 5 -42 -21 -17 -27 22 24 17 43 3 -12 -4 -44 -28 0 -15 28 36 9 33 -2 -32 -9 -37 -26 16 1 31 44 4 14 -5 -44 -14 -26 -21 29 13 24 41 -7 -5 -13 -50 -13 -7 -9 38 26 14 32 -16 -26 -12 -44 -12 13 -1 40 32 2 16 -21 -40 -9 -32 -3 30 9 36 31 -15 0 -24 -46 -4 -12 2 44 14 22 24 -28 -17 -23 -45 2 6 8 48 18 7 14 -35 -29 -15 -34 12 25 10 43 15 -11 2 -38 -36 -2 -19 18 39 11 34 8 -31 -7 -34 -35 11 0 21 47 7 14 1 -43 -16 -25 -27 25 14 20 45 -1 -4 -6 -48 -20 -8 -17 33 29 15 37 -7 -24 -10 -45 -18 9 -5 38 36 3 21 -17 -35 -9 -34 -11 25 6 36 35 -9 5 -21 -45 -8 -20 -3 42 15 26 29 -21 -10 -22 -45 -1 1 4 47 20 13 18 -33 -24 -16 -39 9 19 12 48 17 -7 7 -39 -33 -7 -26 16 32 12 39 12 -24 -5 -36 -33 6 -10 24 42 8 24 4 -37 -14 -30 -28 20 8 25 47 2 8 -6 -47 -18 -19 -20 32 21 21 40 -9 -9 -10 -48 -15 -1 -8 39 26 13 30 -15 -27 -14 -44 -10 16 4 40 31 -1 14 -26 -38 -11 -31 0 30 9 38 25 -16 0 -30 -43 -2 -15 8 41 11 28 18 -32 -12 -27 -39 8 2 14 47 11 12 7 -40 -21 -21 -33 19 17 18 46 5 -6 -1 -44 -24 -8 -19 30 30 14 38 -3 -23 -9 -45 -21 7 -7 38 35 4 24 -14 -37 -9 -37 -13 22 8 37 35 -4 9 -23 -44 -9 -23 -1 37 15 29 27 -22 -6 -26 -44 -2 -8 7 47 15 19 17 -33 -19 -24 -40 9 13 15 49 11 3 6 -41 -23 -13 -28 22 23 15 42 6 -14 -4 -46 -24 -2 -16 30 33 11 31 -5 -27 -10 -42 -20 15 -2 36 37 2 17 -15 -38 -12 -31 -10 28 8 35 33 -8 5 -23 -46 -6 -20 -1 39 14 29 25 -23 -11 -26 -43 2 -2 10 46 16 16 12 -36 -19 -20 -35 15 10 14 48 9 3 2 -43 -23 -15 -23 26 23 16 40 0 -15 -7 -45 -22 -1 -9 36 33 12 30 -13 -30 -11 -41 -13 14 2 39 32 2 17 -23 -39 -11 -35 -3 30 10 39 28 -12 3 -32 -41 -4 -18 10 40 12 32 17 -26 -10 -32 -38 6 -4 20 47 9 18 6 -38 -16 -28 -29 21 12 23 45 3 5 -7 -47 -17 -17 -17 31 21 23 39 -8 -11 -14 -47 -13 -5 -5 40 25 15 28 -23 -23 -15 -42 0 10 6 45 23 4 14 -33 -29 -15 -32 11 25 12 44 14 -9 2 -39 -32 -3 -20 21 33 14 37 3 -24 -8 -40 -26 8 -8 31 38 6 23 -8 -36 -12 -35 -19 22 5 34 36 -3 11 -20 -44 -9 -25 -4 34 12 33 29 -16 -5 -24 -44 -2 -12 6 42 15 25 16 -31 -13 -28 -39 8 2 17 48 10 15 5 -40 -17 -26 -30 23 13 25 43 1 1 -8 -47 -16 -17 -15 36 22 22 36 -13 -13 -15 -48 -9 -2 -2 45 22 15 25 -27 -22 -16 -41 4 12 9 47 18 3 9 -37 -29 -14 -29 17 24 14 45 8 -11 -1 -43 -26 -5 -17 30 31 15 36 -5 -21 -11 -45 -18 6 -5 39 33 9 24 -19 -31 -12 -39 -6 19 4 41 26 -2 10 -31 -35 -9 -29 6 34 12 39 18 -18 0 -38 -33 0 -16 19 38 10 30 3 -29 -9 -37 -27 12 -2 30 41 4 21 -9 -39 -11 -34 -14 23 8 34 36 -4 7 -21 -42 -9 -25 0 36 12 35 26 -20 -5 -29 -41 0 -10 13 43 12 28 11 -32 -13 -32 -34 11 2 23 43 6 17 -4 -40 -16 -29 -20 28 10 29 37 -7 5 -17 -47 -10 -18 -6 37 13 29 28 -20 -8 -26 -42 -2 -9 9 46 15 22 13 -32 -15 -27 -35 11 4 19 48 8 13 0 -43 -18 -25 -23 25 13 27 41 -1 0 -13 -46 -13 -18 -9 37 18 26 32 -17 -8 -20 -45 -3 -6 5 44 17 18 18 -31 -15 -26 -39 9 7 16 47 9 11 3 -43 -18 -22 -25 23 16 22 43 -2 -2 -10 -49 -13 -15 -10 36 19 25 35 -18 -12 -19 -48 -3 -4 3 45 18 18 19 -31 -18 -24 -39 8 6 14 46 11 9 6 -42 -20 -22 -24 21 15 22 42 0 0 -9 -47 -16 -15 -11 37 20 23 32 -16 -11 -20 -46 -6 -5 2 44 18 18 21 -28 -17 -24 -37 7 7 15 48 11 11 4 -40 -20 -23 -25 23 17 24 41 -1 1 -10 -46 -16 -16 -10 34 19 25 34 -18 -10 -22 -45 -7 -5 5 45 18 23 18 -29 -16 -26 -39 8 5 17 48 9 12 4 -41 -17 -25 -24 24 12 25 39 -3 5 -15 -45 -13 -19 -10 34 16 28 32 -16 -5 -24 -46 -4 -10 7 42 14 25 17 -28 -15 -30 -37 8 -1 22 43 8 19 -1 -40 -16 -30 -22 24 8 30 40 -2 6 -16 -43 -11 -23 -6 34 14 34 28 -16 -3 -28 -41 -2 -14 10 41 13 30 13 -28 -11 -37 -33 9 -5 26 42 9 25 -5 -35 -11 -35 -17 19 5 36 35 1 13 -23 -40 -11 -29 1 28 10 41 22 -11 1 -35 -35 -3 -20 18 35 13 37 6 -24 -9 -42 -25 3 -7 33 35 10 28 -11 -28 -11 -41 -11 15 6 41 30 2 14 -29 -32 -14 -33 9 22 14 44 13 -5 2 -40 -28 -11 -22 25 25 16 39 -4 -15 -10 -47 -17 -1 -9 40 25 16 28 -17 -21 -18 -43 -1 5 6 46 20 11 15 -35 -22 -21 -36 15 12 17 44 6 3 -3 -43 -18 -20 -19 30 19 25 36 -8 -5 -18 -46 -10 -14 -2 41 16 27 24 -21 -11 -28 -41 2 -6 15 46 12 22 5 -34 -14 -33 -27 15 2 30 41 4 16 -12 -42 -15 -31 -11 27 12 36 29 -8 6 -27 -40 -9 -24 9 35 13 36 15 -18 -5 -37 -30 -1 -12 28 35 11 32 -6 -24 -13 -43 -15 9 -2 39 31 9 21 -25 -31 -15 -39 1 15 10 46 16 2 7 -40 -26 -16 -28 20 18 19 43 2 -6 -8 -47 -18 -12 -14 36 23 22 34 -16 -10 -21 -44 -5 -5 6 45 17 21 16 -30 -15 -29 -34 9 1 23 44 5 17 -3 -40 -12 -33 -20 23 7 33 37 -3 8 -21 -42 -10 -28 2 32 11 38 22 -14 -2 -36 -36 -5 -18 22 35 15 34 1 -23 -8 -44 -22 5 -6 37 31 12 27 -19 -25 -17 -41 -3 9 7 46 20 8 11 -35 -22 -18 -31 16 16 19 45 6 0 -6 -45 -18 -19 -18 32 16 27 34 -12 -5 -22 -45 -7 -13 3 40 14 30 18 -24 -9 -33 -37 4 -7 21 42 9 26 -3 -33 -13 -38 -21 16 1 35 34 3 17 -22 -34 -16 -34 0 23 11 44 18 -4 3 -38 -28 -11 -24 23 25 18 41 0 -13 -9 -46 -18 -7 -9 37 23 21 29 -18 -15 -22 -46 -2 -2 8 46 17 21 14 -31 -14 -30 -32 11 2 27 44 6 18 -7 -40 -12 -32 -14 23 9 38 30 -4 8 -26 -37 -10 -29 8 30 14 39 11 -11 -3 -41 -27 -6 -16 27 29 17 36 -7 -18 -14 -47 -11 -2 -1 41 21 18 23 -25 -17 -23 -40 6 3 16 46 11 17 3 -36 -15 -29 -24 19 9 32 39 0 9 -18 -40 -13 -28 -2 30 11 39 22 -11 1 -34 -35 -6 -22 17 32 14 36 3 -18 -9 -45 -19 -2 -6 39 27 14 28 -19 -18 -18 -43 -1 4 9 46 16 15 12 -36 -20 -27 -32 16 7 25 42 4 12 -10 -41 -14 -28 -12 28 10 35 31 -9 4 -30 -36 -9 -24 11 31 13 39 9 -13 -7 -41 -25 -4 -13 32 30 16 33 -11 -19 -15 -44 -6 0 5 44 20 18 18 -30 -17 -27 -37 10 5 21 45 7 15 -6 -40 -16 -32 -16 22 7 35 33 -2 9 -25 -38 -11 -28 6 29 15 41 14 -10 -1 -41 -27 -7 -16 28 27 20 36 -8 -15 -16 -48 -12 -8 -3 43 20 22 22 -26 -13 -28 -39 6 -1 19 43 13 20 0 -35 -12 -35 -19 18 6 36 33 3 15 -25 -35 -14 -35 3 25 11 45 16 -3 2 -39 -25 -14 -23 24 21 22 40 -5 -6 -15 -45 -11 -14 -5 37 18 28 25 -20 -8 -30 -39 1 -9 19 42 12 27 1 -30 -10 -40 -22 8 1 39 33 10 22 -23 -26 -19 -38 1 12 11 45 16 6 5 -38 -22 -22 -25 23 14 25 41 -1 5 -16 -44 -14 -24 -3 33 14 37 24 -14 -2 -34 -37 -5 -18 20 33 14 36 1 -18 -10 -45 -17 2 -6 40 26 15 23 -22 -19 -21 -43 2 2 13 46 12 17 5 -35 -17 -31 -22 17 4 31 37 3 15 -17 -37 -13 -33 -2 24 11 44 20 -5 3 -38 -29 -13 -24 20 21 19 41 -1 -8 -12 -47 -14 -14 -6 37 17 28 24 -18 -7 -30 -39 -1 -11 20 38 13 30 -1 -27 -12 -41 -21 7 -3 39 30 12 21 -23 -26 -21 -40 2 11 13 47 15 11 5 -39 -18 -26 -24 20 10 29 38 0 9 -19 -39 -11 -29
0.000000 0.049938 0.099751 0.149442 0.199010 0.248457 0.297783 0.346990 0.396078 0.445048 0.493902 0.542639 0.591260 0.639767 0.688161 0.736441 0.784610 0.832667 0.880613 0.928450 0.976177 1.023796 1.071308 1.118712 1.166010 1.213203 1.260292 1.307276 1.354156 1.400935 1.447611 1.494185 1.540659 1.587033 1.633308 1.679483 1.725561 1.771541 1.817424 1.863211 1.908902 1.954498 2.000000 2.045408 2.090722 2.135944 2.181073 2.226111 2.271057 2.315914 2.360680 2.405356 2.449944 2.494444 2.538855 2.583180 2.627417 2.671568 2.715633 2.759613 2.803508 2.847319 2.891046 2.934690 2.978251 3.021729 3.065125 3.108440 3.151674 3.194827 3.237900 3.280893 3.323808 3.366643 3.409400 3.452079 3.494680 3.537205 3.579652 3.622024 3.664319 3.706539 3.748684 3.790754 3.832751 3.874673 3.916521 3.958297 4.000000 4.041631 4.083189 4.124676 4.166092 4.207437 4.248711 4.289916 4.331050 4.372115 4.413111 4.454039 4.494897 4.535688 4.576411 4.617067 4.657656 4.698178 4.738634 4.779023 4.819347 4.859606 4.899799 4.939928 4.979992 5.019992 5.059928 5.099801 5.139610 5.179357 5.219040 5.258662 5.298221 5.337719 5.377155 5.416530 5.455844 5.495098 5.534291 5.573424 5.612497 5.651511 5.690465 5.729361 5.768197 5.806976 5.845696 5.884358 5.922963 5.961510 6.000000 6.038433 6.076810 6.115130 6.153394 6.191602 6.229754 6.267851 6.305893 6.343880 6.381812 6.419690 6.457513 6.495283 6.532998 6.570661 6.608269 6.645825 6.683328 6.720778 6.758176 6.795522 6.832816 6.870058 6.907248 6.944387 6.981475 7.018512 7.055499 7.092434 7.129320 7.166155 7.202941 7.239677 7.276363 7.313001 7.349589 7.386128 7.422618 7.459060 7.495454 7.531800 7.568097 7.604347 7.640550 7.676705 7.712813 7.748874 7.784888 7.820855 7.856777 7.892651 7.928480 7.964263 8.000000 8.035692 8.071338 8.106939 8.142495 8.178006 8.213472 8.248894 8.284271 8.319605 8.354894 8.390139 8.425341 8.460499 8.495614 8.530685 8.565714 8.600699 8.635642 8.670542 8.705400 8.740216 8.774989 8.809721 8.844410 8.879058 8.913665 8.948230 8.982753 9.017236 9.051678 9.086079 9.120440 9.154759 9.189039 9.223278 9.257478 9.291637 9.325757 9.359837 9.393877 9.427878 9.461840 9.495762 9.529646 9.563491 9.597297 9.631065 9.664794 9.698485 9.732137 9.765752 9.799329 9.832868 9.866369 9.899833 9.933259 9.966648 10.000000 10.033315 10.066593 10.099834 10.133038 10.166206 10.199338 10.232433 10.265492 10.298515 10.331502 10.364453 10.397368 10.430248 10.463092 10.495901 10.528675 10.561414 10.594117 10.626786 10.659419 10.692019 10.724583 10.757113 10.789609 10.822070 10.854497 10.886890 10.919250 10.951575 10.983867 11.016125 11.048349 11.080541 11.112698 11.144823 11.176915 11.208973 11.240999 11.272992 11.304952 11.336879 11.368774 11.400637 11.432467 11.464265 11.496031 11.527766 11.559468 11.591138 11.622777 11.654384 11.685959 11.717503 11.749016 11.780497 11.811947 11.843367 11.874755 11.906112 11.937439 11.968735 12.000000 12.031235 12.062439 12.093613 12.124757 12.155870 12.186954 12.218007 12.249031 12.280025 12.310989 12.341923 12.372828 12.403703 12.434549 12.465366 12.496154 12.526912 12.557641 12.588341 12.619013 12.649655 12.680269 12.710854 12.741411 12.771939 14.205263 14.234486 14.263683 14.292856 14.322005 14.351128 14.380227 14.409301 14.438351 14.467376 14.496377 14.525353 14.554305 14.583233 14.612137 14.641016 14.669872 14.698703 14.727511 14.756294 14.785054 14.813790 14.842503 14.871192 14.899857 14.928498 14.957117 14.985711 15.014283 15.042831 15.071356 15.099858 15.128336 15.156792 15.185224 15.213634 15.242020 15.270384 15.298725 15.327043 15.355339 15.383612 15.411862 15.440090 15.468296 15.496479 15.524639 15.552778 15.580894 15.608988 15.637059 15.665109 15.693137 15.721142 15.749126 15.777088 15.805028 15.832946 15.860842 15.888717 15.916570 15.944402 15.972211 16.000000 16.027767 16.055513 16.083237 16.110940 16.138622 16.166283 16.193922 16.221541 16.249138 16.276714 16.304270 16.331804 16.359318 16.386811 16.414283 16.441734 16.469165 16.496575 16.523965 16.551334 16.578682 16.606010 16.633318 16.660606 16.687873 16.715119 16.742346 16.769553 16.796739 16.823905 16.851052 16.878178 16.905284 16.932371 16.959437 16.986484 17.013511 17.040518 17.067506 17.094474 17.121422 17.148351 17.175261 17.202150 17.229021 17.255872 17.282704 17.309516 17.336309 17.363083 17.389838 17.416574 17.443290 17.469988 17.496667 17.523326 17.549967 17.576588 17.603191 17.629775 17.656341 17.682887 17.709415 17.735925 17.762415 17.788887 17.815341 17.841776 17.868192 17.894591 17.920970 17.947332 17.973675 18.000000 18.026307 18.052595 18.078866 18.105118 18.131352 18.157568 18.183766 18.209946 18.236109 18.262253 18.288379 18.314488 18.340579 18.366652 18.392708 18.418745 18.444766 18.470768 18.496753 18.522721 18.548671 18.574603 18.600518 18.626416 18.652296 18.678159 18.704005 18.729833 18.755645 18.781439 18.807216 18.832976 18.858718 18.884444 18.910153 18.935845 18.961519 18.987177 19.012818 19.038443 19.064050 19.089641 19.115214 19.140772 19.166312 19.191836 19.217343 19.242834 19.268308 19.293765 19.319206 19.344631 19.370039 19.395431 19.420807 19.446166 19.471509 19.496835 19.522146 19.547440 19.572718 19.597980 19.623226 19.648455 19.673669 19.698866 19.724048 19.749214 19.774364 19.799497 19.824615 19.849718 19.874804 19.899875 19.924930 19.949969 19.974992 20.000000 20.024992 20.049969 20.074930 20.099875 20.124805 20.149720 20.174619 20.199502 20.224371 20.249224 20.274061 20.298883 20.323690 20.348482 20.373258 20.398020 20.422766 20.447497 20.472213 20.496913 20.521599 20.546270 20.570926 20.595566 20.620192 20.644803 20.669399 20.693980 20.718546 20.743098 20.767634 20.792156 20.816663 20.841156 20.865633 20.890097 20.914545 20.938979 20.963398 20.987803 21.012193 21.036569 21.060930 21.085277 21.109610 21.133928 21.158231 21.182521 21.206796 21.231056 21.255303 21.279535 21.303753 21.327957 21.352146 21.376322 21.400483 21.424630 21.448764 21.472883 21.496988 21.521079 21.545156 21.569219 21.593269 21.617304 21.641326 21.665333 21.689327 21.713307 21.737274 21.761226 21.785165 21.809090 21.833001 21.856899 21.880783 21.904654 21.928511 21.952354 21.976184 22.000000 22.023803 22.047592 22.071368 22.095130 22.118879 22.142615 22.166337 22.190046 22.213742 22.237424 22.261093 22.284749 22.308392 22.332021 22.355637 22.379240 22.402830 22.426407 22.449971 22.473521 22.497059 22.520583 22.544095 22.567593 22.591079 22.614552 22.638011 22.661458 22.684892 22.708313 22.731721 22.755117 22.778499 22.801869 22.825226 22.848571 22.871902 22.895221 22.918527 22.941821 22.965102 22.988371 23.011626 23.034870 23.058100 23.081318 23.104524 23.127717 23.150898 23.174066 23.197222 23.220366 23.243497 23.266615 23.289722 23.312816 23.335897 23.358967 23.382024 23.405069 23.428101 23.451122 23.474130 23.497126 23.520110 23.543082 23.566042 23.588989 23.611925 23.634848 23.657760 23.680659 23.703547 23.726422 23.749286 23.772137 23.794977 23.817805 23.840620 23.863424 23.886217 23.908997 23.931765 23.954522 23.977267 24.000000 24.022721 24.045431 24.068129 24.090815 24.113490 24.136153 24.158804 24.181444 24.204072 24.226689 24.249294 24.271887 24.294469 24.317040 24.339599 24.362146 24.384682 24.407207 24.429720 24.452222 24.474712 24.497191 24.519659 24.542115 24.564560 24.586994 24.609416 24.631827 24.654227 24.676616 24.698993 24.721360 24.743715 24.766059 24.788391 24.810713 24.833024 24.855323 24.877611 24.899889 24.922155 24.944410 24.966654 24.988888 25.011110 25.033321 25.055521 25.077711 25.099889 25.122057 25.144213 25.166359 25.188494 25.210618 25.232732 25.254834 25.276926 25.299007 25.321077 25.343136 25.365185 25.387223 25.409250 25.431267 25.453273 25.475268 25.497253 25.519227 25.541190 25.563143 25.585085 25.607017 25.628938 25.650849 25.672749 25.694639 25.716518 25.738387 25.760245 25.782093 25.803930 25.825757 25.847574 25.869380 25.891176 25.912961 25.934736 25.956501 25.978256 26.000000 26.021734 26.043458 26.065171 26.086874 26.108568 26.130250 26.151923 26.173586 26.195238 26.216880 26.238512 26.260134 26.281746 26.303348 26.324939 26.346521 26.368092 26.389654 26.411206 26.432747 26.454279 26.475800 26.497312 26.518813 26.540305 26.561787 26.583259 26.604721 26.626173 26.647615 26.669048 26.690470 26.711883 26.733286 26.754679 26.776062 26.797436 26.818800 26.840154 26.861498 26.882833 26.904158 26.925473 26.946778 26.968074 26.989360 27.010637 27.031904 27.053161 27.074409 27.095647 27.116876 27.138095 27.159304 27.180504 27.201695 27.222876 27.244047 27.265209 27.286362 27.307505 27.328638 27.349762 27.370877 27.391982 27.413078 27.434165 27.455242 27.476310 27.497368 27.518417 27.539457 27.560488 27.581509 27.602521 27.623524 27.644517 27.665501 27.686476 27.707442 27.728398 27.749346 27.770284 27.791213 27.812132 27.833043 27.853944 27.874837 27.895720 27.916594 27.937459 27.958315 27.979162 28.000000 28.020829 28.041649 28.062459 28.083261 28.104054 28.124838 28.145612 28.166378 28.187135 28.207883 28.228622 28.249352 28.270074 28.290786 28.311489 28.332184 28.352870 28.373546 28.394215 28.414874 28.435524 28.456166 28.476799 28.497423 28.518038 28.538644 28.559242 28.579831 28.600412 28.620983 28.641546 28.662100 28.682646 28.703183 28.723711 28.744230 28.764741 28.785244 28.805737 28.826222 28.846699 28.867167 28.887626 28.908077 28.928519 28.948953 28.969378 28.989795 29.010203 29.030603 29.050994 29.071377 29.091751 29.112117 29.132474 29.152823 29.173163 29.193496 29.213819 29.234134 29.254441 29.274740 29.295030 29.315312 29.335586 29.355851 29.376108 29.396356 29.416596 29.436828 29.457052 29.477268 29.497475 29.517674 29.537864 29.558047 29.578221 29.598387 29.618545 29.638695 29.658836 29.678969 29.699095 29.719212 29.739320 29.759421 29.779514 29.799598 29.819675 29.839743 29.859803 29.879856 29.899900 29.919936 29.939964 29.959984 29.979996
