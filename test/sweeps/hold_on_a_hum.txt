1 80 -96 51 40 -91 88 -9 -63 105 -54 -22 93 -89 24 59 -101 68 9 -89 92 -42 -52 93 -82 -3 74 -101 45 37 -95 87 -10 -64 104 -54 -19 95 -86 29 65 -96 72 15 -84 93 -38 -51 95 -83 -5 73 -102 42 31 -99 82 -15 -69 99 -57 -22 93 -88 29 65 -96 74 17 -80 99 -34 -45 100 -76 -1 74 -101 41 32 -100 78 -17 -74 93 -63 -29 88 -91 27 60 -97 72 15 -78 99 -31 -44 102 -73 5 80 -97 48 35 -97 81 -15 -74 95 -65 -31 86 -95 21 57 -101 66 13 -85 97 -32 -44 102 -72 5 82 -94 54 42 -92 87 -11 -68 99 -60 -28 85 -96 21 55 -105 63 9 -86 94 -39 -49 97 -77 3 81 -93 54 43 -89 89 -9 -64 106 -56 -25 91 -90 22 57 -104 65 8 -89 92 -42 -53 96 -81 0 76 -99 49 39 -92 88 -7 -66 105 -54 -18 93 -87 27 60 -98 68 12 -88 92 -40 -52 93 -81 -6 74 -102 45 35 -96 86 -12 -67 103 -56 -22 96 -86 31 63 -98 73 16 -81 97 -36 -49 96 -80 -5 73 -104 42 32 -99 79 -14 -72 99 -59 -24 92 -86 29 63 -97 73 19 -79 99 -33 -45 101 -75 1 76 -99 45 33 -98 80 -18 -74 94 -62 -28 88 -93 25 59 -98 71 16 -79 102 -30 -45 105 -71 4 81 -94 51 38 -95 83 -14 -72 95 -64 -30 86 -93 19 55 -103 66 12 -84 96 -35 -47 102 -71 5 83 -92 54 43 -91 87 -12 -66 99 -60 -26 86 -93 21 53 -106 64 6 -90 91 -39 -50 98 -77 1 81 -94 52 43 -92 90 -7 -63 104 -56 -22 92 -90 21 57 -104 66 9 -89 89 -42 -54 94 -81 -4 77 -98 46 39 -94 88 -9 -64 105 -54 -21 95 -86 30 61 -99 69 13 -87 92 -40 -53 93 -83 -6 72 -103 44 34 -97 84 -12 -68 101 -55 -21 95 -87 30 63 -96 72 15 -81 98 -37 -49 96 -79 -2 71 -103 44 32 -100 78 -17 -71 99 -60 -26 91 -90 27 64 -95 72 19 -81 101 -33 -44 102 -75 2 77 -100 45 32 -100 81 -17 -72 97 -63 -29 86 -93 26 59 -99 71 14 -81 98 -34 -42 105 -72 5 80 -95 51 39 -94 84 -15 -73 95 -63 -30 85 -94 21 54 -104 66 10 -86 96 -36 -46 103 -73 6 82 -91 54 40 -90 87 -12 -67 100 -61 -28 88 -93 21 55 -104 61 7 -89 89 -39 -49 97 -77 1 80 -95 53 41 -89 89 -6 -63 102 -57 -22 91 -90 25 57 -105 63 8 -91 91 -42 -53 93 -81 -6 75 -98 48 38 -93 88 -9 -63 103 -52 -21 95 -85 27 60 -98 68 10 -87 91 -42 -54 95 -83 -4 71 -102 43 33 -96 83 -14 -67 102 -55 -21 95 -85 29 64 -96 73 16 -82 94 -37 -50 95 -81 -5 73 -103 43 31 -99 81 -17 -72 96 -60 -24 93 -88 27 63 -93 74 19 -78 102 -32 -45 101 -73 0 74 -98 45 32 -100 78 -17 -74 94 -64 -29 89 -93 25 58 -99 71 16 -80 101 -30 -44 105 -72 6 80 -97 50 38 -97 82 -16 -72 93 -65 -30 85 -96 19 56 -103 66 13 -83 98 -33 -44 102 -72 6 83 -92 52 40 -92 87 -12 -70 97 -61 -28 87 -97 19 54 -107 62 6 -87 92 -39 -49 99 -74 4 82 -93 54 43 -88 88 -7 -64 103 -57 -24 91 -92 23 54 -105 63 5 -90 89 -44 -55 94 -80 1 77 -98 50 39 -92 89 -7 -64 106 -53 -18 93 -87 27 58 -100 65 10 -85 92 -40 -52 91 -82 -5 73 -103 44 37 -94 86 -11 -65 103 -53 -19 96 -85 30 64 -96 72 15 -84 94 -37 -50 95 -83 -5 73 -104 44 31 -99 82 -17 -70 99 -58 -24 95 -86 30 63 -96 73 18 -81 99 -33 -47 99 -78 -1 76 -102 43 31 -101 80 -19 -72 94 -62 -26 91 -91 27 64 -95 71 18 -77 99 -31 -45 104 -74 3 79 -101 46 35 -100 80 -18 -72 94 -65 -29 87 -95 22 57 -101 68 15 -82 97 -31 -43 104 -72 5 83 -93 51 38 -94 85 -13 -72 97 -61 -29 85 -95 18 53 -102 63 9 -85 94 -37 -47 103 -74 4 80 -92 54 43 -89 89 -11 -67 101 -58 -28 88 -94 21 53 -105 64 7 -90 91 -40 -49 96 -76 1 78 -96 51 41 -89 88 -8 -63 104 -54 -23 92 -93 23 58 -101 66 8 -90 89 -44 -52 95 -82 -1 74 -99 48 36 -92 87 -7 -64 105 -54 -19 95 -85 29 61 -99 71 11 -87 93 -41 -55 93 -83 -6 72 -104 44 33 -95 84 -11 -66 103 -55 -19 96 -87 31 63 -94 73 15 -85 94 -38 -50 94 -79 -4 72 -105 42 31 -101 80 -15 -73 99 -58 -25 93 -88 28 65 -95 75 18 -80 100 -33 -47 101 -76 0 73 -100 45 32 -102 79 -19 -74 95 -64 -28 88 -90 25 63 -98 72 18 -81 101 -31 -43 103 -71 3 80 -97 49 34 -99 80 -17 -73 95 -65 -29 85 -94 20 57 -102 69 14 -81 98 -34 -43 104 -72 4 83 -95 52 41 -93 86 -13 -70 98 -62 -30 84 -96 19 54 -103 65 9 -86 94 -37 -45 101 -73 3 79 -93 55 42 -90 89 -8 -66 103 -59 -26 90 -93 21 54 -105 63 8 -90 89 -39 -51 96 -78 0 78 -95 53 41 -89 89 -6 -64 105 -55 -22 91 -91 24 56 -103 66 7 -90 89 -43 -54 94 -80 -4 75 -99 50 37 -92 89 -8 -64 104 -55 -20 95 -88 29 61 -99 68 12 -87 92 -42 -52 91 -84 -4 73 -101 44 35 -96 85 -12 -65 103 -56 -18 96 -84 30 63 -94 73 15 -82 94 -39 -49 94 -80 -4 72 -102 43 32 -100 81 -15 -72 99 -59 -21 94 -88 30 62 -94 76 18 -78 99 -33 -45 97 -78 1 74 -100 46 32 -100 79 -19 -73 96 -63 -28 88 -91 26 60 -98 73 19 -80 101 -32 -46 105 -73 1 80 -97 49 36 -98 82 -18 -74 93 -66 -30 86 -96 22 58 -102 69 16 -82 100 -31 -43 104 -71 6 82 -95 52 38 -93 86 -13 -73 97 -63 -31 84 -95 19 54 -104 66 7 -84 94 -36 -45 102 -75 6 82 -94 53 40 -90 90 -11 -68 99 -61 -28 87 -93 21 54 -106 64 7 -90 92 -40 -47 98 -76 3 79 -93 55 42 -90 91 -8 -63 103 -56 -24 92 -91 25 55 -103 62 6 -90 88 -42 -54 95 -80 -2 77 -98 50 40 -91 90 -6 -63 105 -55 -19 94 -88 27 60 -100 67 10 -89 90 -43 -54 91 -82 -4 73 -101 45 36 -97 83 -11 -63 105 -52 -20 97 -83 31 64 -95 70 16 -86 93 -39 -52 96 -81 -6 73 -102 43 34 -98 81 -15 -68 102 -55 -20 94 -87 29 66 -93 75 17 -81 98 -35 -48 96 -81 -3 73 -102 42 29 -103 79 -16 -73 96 -60 -24 92 -88 29 63 -95 74 20 -81 100 -32 -44 101 -75 0 77 -99 45 33 -99 78 -18 -75 96 -62 -29 89 -92 22 60 -98 72 17 -80 102 -31 -41 104 -75 6 81 -98 48 36 -96 81 -15 -74 95 -65 -32 86 -96 21 54 -103 67 15 -82 96 -36 -42 104 -73 7 83 -91 53 40 -92 84 -13 -71 97 -64 -31 84 -96 19 53 -104 65 10 -85 94 -36 -47 102 -72 2 83 -94 54 42 -91 88 -9 -63 100 -59 -26 88 -93 22 54 -105 62 8 -90 91 -41 -50 97 -78 3 78 -94 52 41 -87 91 -7 -64 105 -55 -23 91 -89 24 56 -105 63 8 -91 90 -43 -53 94 -81 -3 76 -98 52 40 -93 91 -8 -64 106 -53 -19 95 -87 29 62 -100 69 11 -87 91 -42 -53 91 -83 -6 73 -102 46 35 -96 86 -11 -65 104 -53 -19 95 -86 31 63 -96 70 15 -84 94 -41 -50 93 -83 -6 70 -104 42 31 -98 81 -16 -68 100 -58 -23 94 -86 30 64 -93 75 18 -80 97 -37 -47 99 -80 -4 72 -105 43 30 -99 81 -17 -72 96 -59 -25 90 -89 29 63 -94 74 20 -79 102 -31 -43 101 -75 3 76 -101 45 31 -101 78 -19 -73 93 -64 -28 87 -91 27 59 -98 71 16 -80 101 -29 -40 104 -74 5 80 -97 50 36 -98 80 -16 -73 93 -65 -29 84 -96 20 56 -100 68 15 -82 97 -32 -43 102 -70 6 82 -93 53 40 -94 85 -11 -72 96 -63 -29 85 -96 19 55 -104 65 10 -85 95 -35 -45 101 -73 5 83 -92 53 41 -91 88 -9 -66 100 -61 -29 87 -94 20 53 -105 61 8 -88 92 -39 -50 99 -77 2 81 -95 54 43 -89 90 -6 -64 104 -55 -24 92 -92 23 55 -104 63 8 -89 88 -44 -54 94 -79 -1 79 -95 49 40 -91 91 -6 -62 105 -52 -21 94 -89 25 59 -102 66 9 -89 90 -41 -53 91 -82 -4 73 -101 48 38 -93 89 -8 -62 105 -52 -21 95 -84 28 62 -98 70 13 -85 92 -40 -52 94 -83 -5 70 -103 42 33 -98 85 -10 -66 103 -57 -22 96 -84 31 64 -96 73 18 -82 96 -38 -50 95 -83 -3 72 -104 42 32 -99 80 -15 -71 97 -57 -24 93 -87 30 64 -94 75 20 -79 100 -33 -46 100 -78 -3 73 -102 43 31 -102 78 -17 -73 95 -61 -27 90 -88 27 62 -96 75 18 -78 100 -30 -47 101 -76 0 76 -100 45 33 -98 80 -18 -75 94 -63 -30 89 -93 24 56 -98 71 18 -79 101 -30 -43 103 -71 3 80 -97 48 36 -96 81 -16 -75 94 -65 -30 86 -98 21 57 -102 69 14 -82 97 -33 -42 103 -72 5 84 -93 51 39 -92 86 -12 -70 97 -64 -30 84 -97 19 53 -106 65 10 -85 92 -38 -47 102 -72 6 83 -92 54 42 -91 92 -10 -66 101 -59 -27 88 -93 19 52 -107 62 6 -89 92 -38 -48 98 -76 2 81 -94 54 43 -90 91 -7 -65 102 -56 -25 91 -90 23 56 -104 62 7 -92 90 -41 -53 96 -80 -3 79 -96 50 40 -91 90 -8 -62 105 -53 -21 94 -89 26 58 -101 66 9 -90 89 -43 -55 92 -81 -5 73 -100 49 40 -94 87 -8 -64 104 -52 -19 96 -85 29 61 -98 69 12 -88 92 -41 -54 92 -83 -6 71 -104 44 33 -96 84 -11 -65 101 -55 -20 96 -85 30 63 -96 72 14 -83 95 -38 -52 94 -82 -8 71 -105 43 31 -100 82 -15 -70 101 -59 -22 95 -87 31 64 -94 72 19 -79 98 -35 -50 97 -79 -4 72 -104 42 29 -100 80 -17 -72 98 -61 -28 92 -89 27 64 -95 73 21 -79 101 -32 -44 101 -75 0 75 -101 45 33 -100 77 -19 -74 94 -63 -28 89 -94 25 62 -96 72 17 -79 101 -30 -43 104 -72 1 79 -98 47 35 -98 80 -18 -74 93 -64 -32 86 -95 22 57 -101 66 13 -81 99 -32 -43 105 -71 4 81 -94 51 38 -95 83 -16 -73 94 -65 -29 85 -96 19 53 -103 64 13 -85 95 -32 -45 103 -72 5 83 -94 53 40 -90 86 -11 -70 98 -62 -29 85 -95 19 53 -105 61 8 -87 93 -37 -48 100 -72 4 81 -93 55 42 -91 89 -9 -66 99 -60 -27 88 -93 21 54 -105 63 7 -89 90 -41 -49 96 -77 2 80 -95 53 42 -90 90 -4 -65 106 -57 -23 91 -91 22 54 -105 63 5 -91 89 -44 -54 95 -81 -2 76 -97 51 41 -88 90 -6 -63 107 -55 -21 94 -85 28 60 -102 64 9 -88 89 -41 -52 91 -83 -5 74 -100 48 37 -90 87 -9 -62 107 -54 -20 95 -88 28 62 -100 68 11 -88 92 -41 -52 93 -84 -4 72 -102 45 34 -97 86 -12 -66 105 -53 -19 98 -85 33 65 -95 71 16 -85 95 -38 -50 95 -82 -5 70 -104 42 31 -97 83 -14 -68 103 -58 -20 95 -84 31 66 -93 74 18 -80 99 -37 -48 97 -80 -6 74 -104 43 29 -101 79 -17 -73 98 -60 -23 92 -86 28 63 -93 75 19 -79 100 -34 -44 98 -78 -2 75 -104 44 30 -103 79 -18 -74 97 -63 -28 89 -89 26 64 -94 75 19 -77 102 -33 -43 102 -75 0 78 -100 46 32 -99 78 -18 -75 93 -65 -29 84 -95 24 59 -98 72 15 -78 101 -30 -42 103 -72 5 81 -95 49 36 -96 80 -18 -73 94 -66 -32 85 -94 22 56 -102 67 16 -82 98 -31 -42 104 -70 5 83 -93 52 40 -94 85 -16 -72 97 -65 -31 86 -97 19 54 -102 65 10 -85 97 -36 -45 102 -72 7 84 -94 54 42 -91 88 -11 -69 98 -61 -28 84 -97 19 54 -106 63 10 -88 93 -38 -47 101 -74 5 83 -93 55 45 -90 88 -8 -66 102 -58 -26 89 -93 18 54 -106 63 7 -90 90 -41 -51 98 -77 2 81 -93 52 42 -89 91 -6 -65 106 -55 -23 92 -91 23 56 -103 62 5 -92 89 -43 -53 94 -81 -1 77 -96 52 42 -88 90 -5 -62 106 -52 -21 94 -87 26 60 -101 65 8 -89 87 -42 -54 92 -82 -4 73 -99 46 40 -93 89 -8 -63 107 -54 -19 96 -87 29 60 -98 68 12 -88 90 -41 -53 93 -85 -7 73 -102 45 35 -95 83 -11 -66 106 -54 -21 97 -85 30 62 -97 71 13 -84 95 -40 -54 92 -83 -5 71 -104 43 34 -98 82 -14 -67 102 -56 -19 96 -86 31 64 -95 72 15 -82 96 -37 -50 95 -82 -4 70 -105 44 31 -100 83 -17 -69 99 -58 -23 94 -85 30 64 -93 76 18 -80 99 -34 -48 99 -79 -2 73 -103 41 30 -102 78 -18 -74 99 -59 -24 91 -89 27 64 -95 74 18 -78 102 -32 -45 102 -76 -2 75 -101 43 33 -100 77 -19 -74 94 -64 -28 88 -89 26 61 -96 73 18 -78 102 -30 -42 102 -74 3 78 -97 47 34 -100 79 -19 -73 92 -64 -31 88 -93 22 59 -100 72 16 -81 101 -30 -39 105 -71 5 79 -97 47 35 -96 83 -16 -74 95 -63 -31 86 -94 20 56 -103 68 13 -83 99 -32 -43 105 -70 7 85 -95 52 38 -93 86 -15 -70 96 -64 -33 83 -97 19 54 -103 65 11 -86 95 -35 -42 103 -72 7 84 -92 54 43 -92 88 -10 -69 97 -63 -29 83 -95 18 51 -105 63 7 -86 92 -38 -49 103 -73 3 83 -93 54 43 -92 89 -9 -65 100 -61 -28 87 -94 22 53 -106 61 5 -91 92 -39 -50 97 -75 3 80 -95 52 45 -89 91 -7 -63 105 -57 -23 89 -94 21 52 -107 62 7 -91 88 -42 -53 95 -79 0 79 -95 52 41 -91 93 -5 -64 106 -54 -21 93 -90 25 57 -102 64 7 -91 90 -45 -52 93 -81 -3 74 -99 50 40 -90 89 -8 -62 106 -54 -18 93 -87 26 60 -101 66 9 -89 89 -43 -54 94 -84 -4 72 -99 49 38 -92 88 -9 -61 104 -53 -17 97 -85 29 61 -100 70 12 -85 91 -41 -55 91 -83 -7 73 -102 44 35 -95 86 -11 -64 105 -53 -18 96 -85 32 65 -96 72 15 -83 94 -40 -52 92 -83 -7 69 -105 41 33 -98 83 -14 -67 101 -54 -19 98 -85 31 65 -92 73 17 -84 96 -35 -49 95 -82 -6 71 -105 44 30 -101 81 -15 -71 99 -58 -20 94 -85 32 67 -93 75 17 -81 99 -35 -48 95 -81 -3 74 -104 41 31 -102 78 -18 -71 98 -59 -25 94 -88 28 65 -92 74 18 -79 100 -31 -44 100 -77 -2 74 -103 44 32 -102 79 -19 -72 94 -63 -27 91 -89 26 63 -94 73 17 -77 100 -30 -41 103 -74 2 76 -101 45 32 -100 77 -20 -75 94 -64 -28 86 -91 25 60 -96 73 19 -77 101 -32 -43 103 -72 3 79 -97 45 36 -99 78 -19 -74 97 -67 -31 87 -95 22 57 -99 71 15 -81 99 -31 -39 106 -71 7 82 -96 49 37 -97 82 -16 -75 93 -65 -32 84 -96 21 56 -102 68 13 -82 99 -32 -43 105 -70 8 84 -93 51 38 -96 84 -14 -71 95 -64 -32 85 -95 19 56 -103 65 12 -84 97 -35 -44 104 -72 7 85 -92 53 41 -91 87 -12 -70 97 -63 -31 85 -95 18 52 -105 64 9 -86 93 -37 -47 102 -73 5 83 -94 54 40 -91 90 -11 -66 99 -61 -28 88 -96 19 52 -106 63 7 -89 91 -38 -49 99 -74 4 81 -92 53 44 -89 89 -7 -66 102 -59 -25 88 -94 20 52 -105 61 6 -91 90 -41 -51 97 -76 3 79 -93 54 43 -89 92 -6 -65 102 -54 -24 90 -94 22 55 -106 64 6 -90 89 -42 -53 94 -78 1 79 -96 52 42 -90 91 -4 -63 105 -56 -20 93 -89 23 57 -104 63 7 -89 90 -43 -51 93 -81 -4 76 -98 49 40 -92 89 -8 -62 104 -54 -20 95 -86 25 58 -101 65 8 -91 86 -41 -54 94 -83 -6 74 -101 48 38 -92 88 -7 -62 108 -53 -17 97 -85 28 61 -98 67 11 -88 90 -43 -55 92 -82 -6 72 -101 47 36 -95 84 -9 -64 104 -53 -19 97 -83 30 61 -96 70 12 -88 90 -42 -54 92 -84 -6 70 -103 43 34 -96 83 -11 -66 104 -52 -20 97 -84 29 66 -95 72 15 -81 93 -38 -50 92 -82 -8 71 -105 43 32 -98 83 -12 -68 102 -55 -21 96 -85 31 66 -93 74 15 -80 98 -36 -50 96 -82 -7 72 -104 42 31 -100 79 -14 -70 100 -57 -23 95 -85 31 63 -93 75 17 -78 98 -35 -47 98 -80 -4 72 -105 44 29 -102 78 -17 -72 99 -59 -24 95 -88 30 64 -92 75 20 -79 100 -33 -46 99 -79 -2 73 -101 41 29 -100 80 -19 -75 95 -61 -26 92 -87 29 63 -93 76 19 -78 102 -31 -44 101 -75 1 76 -101 43 30 -101 78 -20 -74 94 -63 -31 89 -90 26 62 -96 74 18 -78 102 -30 -43 102 -76 2 75 -99 47 32 -101 79 -19 -74 93 -65 -29 87 -94 25 62 -99 72 17 -80 100 -29 -42 104 -71 3 81 -98 48 34 -97 80 -18 -74 93 -65 -32 85 -92 23 57 -98 70 16 -80 101 -31 -40 104 -72 5 80 -95 51 38 -97 81 -16 -73 93 -67 -32 84 -95 22 56 -100 68 14 -83 99 -32 -41 105 -71 6 82 -96 51 38 -95 82 -16 -72 93 -65 -32 84 -97 20 52 -103 66 11 -83 98 -33 -43 104 -69 8 85 -94 54 41 -93 85 -14 -72 95 -65 -29 85 -98 18 54 -103 67 9 -86 95 -34 -45 103 -69 5 84 -92 53 44 -93 87 -12 -70 97 -62 -27 85 -97 17 53 -105 66 7 -88 92 -38 -45 102 -73 6 83 -92 56 44 -90 90 -9 -68 99 -61 -29 84 -95 20 50 -107 61 7 -88 93 -38 -47 101 -73 6 84 -93 56 43 -88 91 -10 -65 100 -60 -27 88 -94 19 50 -106 63 4 -90 90 -40 -50 99 -76 2 80 -95 54 44 -90 91 -7 -63 104 -57 -26 90 -93 21 54 -105 63 5 -89 90 -40 -51 97 -76 3 80 -92 53 42 -89 90 -5 -62 103 -56 -23 91 -92 21 55 -105 61 6 -92 89 -42 -53 97 -80 -1 80 -95 52 43 -89 90 -4 -62 106 -54 -21 92 -91 22 57 -104 63 5 -92 88 -43 -54 93 -81 -1 77 -96 51 40 -91 90 -5 -62 106 -52 -19 95 -90 25 60 -102 66 9 -90 87 -43 -55 92 -81 -4 76 -98 49 39 -89 89 -6 -62 106 -53 -19 94 -88 26 60 -101 65 8 -89 88 -45 -54 92 -83 -5 74 -101 48 39 -91 90 -8 -62 105 -53 -20 96 -86 28 61 -99 67 9 -88 90 -43 -56 92 -83 -7 71 -102 46 37 -93 86 -11 -64 106 -52 -19 97 -85 30 62 -98 69 12 -87 92 -42 -53 91 -80 -5 70 -103 44 34 -95 83 -11 -64 103 -52 -19 97 -82 31 65 -95 70 13 -84 93 -39 -51 91 -84 -6 69 -105 42 33 -97 85 -9 -66 104 -53 -18 97 -82 33 64 -97 72 16 -82 94 -40 -52 93 -84 -7 72 -103 43 33 -99 82 -13 -67 101 -54 -22 96 -83 33 68 -94 73 17 -82 95 -38 -51 95 -82 -6 70 -105 43 30 -100 82 -15 -68 100 -56 -22 97 -83 31 64 -94 74 19 -83 98 -36 -51 96 -83 -5 72 -106 40 29 -101 80 -16 -71 100 -59 -22 93 -84 30 65 -91 76 17 -79 101 -34 -49 96 -78 -5 71 -102 40 29 -103 78 -18 -72 96 -59 -24 95 -87 30 63 -95 76 21 -80 100 -34 -46 99 -78 -2 70 -105 44 31 -104 77 -18 -74 96 -62 -26 94 -87 29 65 -94 76 19 -77 100 -32 -44 101 -78 -4 75 -102 42 29 -102 78 -18 -74 96 -63 -26 90 -89 28 66 -95 75 19 -78 101 -31 -45 102 -74 -1 77 -103 44 31 -101 77 -21 -74 92 -62 -27 89 -90 27 62 -95 74 19 -78 101 -31 -44 103 -74 -1 76 -101 45 34 -102 78 -20 -76 94 -64 -29 89 -91 27 59 -98 72 18 -77 102 -31 -42 102 -72 3 78 -101 45 32 -101 79 -20 -75 92 -63 -30 86 -92 25 59 -99 71 18 -79 101 -30 -42 105 -72 3 78 -96 45 34 -97 79 -20 -75 93 -66 -30 85 -93 23 57 -98 72 17 -80 102 -30 -42 105 -71 6 82 -95 48 36 -99 80 -18 -75 92 -66 -30 85 -96 23 57 -100 70 16 -81 100 -31 -41 103 -70 7 80 -95 49 35 -96 82 -16 -73 94 -66 -31 85 -96 21 55 -101 69 15 -81 99 -31 -40 105 -70 5 83 -94 50 38 -96 83 -16 -75 94 -63 -33 83 -97 19 54 -102 70 14 -82 99 -31 -41 105 -71 6 85 -92 52 40 -95 83 -15 -74 94 -65 -32 82 -98 19 54 -102 68 11 -82 98 -33 -42 106 -72 5 85 -92 54 41 -94 84 -15 -71 96 -66 -33 84 -98 19 52 -105 64 11 -84 96 -34 -44 104 -71 7 83 -92 54 41 -92 85 -12 -69 96 -65 -30 84 -97 18 55 -106 64 10 -85 97 -34 -44 104 -71 7 85 -92 57 42 -94 87 -12 -70 97 -63 -31 85 -99 19 50 -107 64 7 -86 95 -35 -47 103 -73 7 85 -93 54 41 -89 89 -12 -68 95 -61 -29 84 -97 17 51 -106 63 9 -87 93 -36 -46 102 -72 7 84 -90 55 43 -91 87 -7 -69 99 -61 -29 84 -95 17 52 -107 62 7 -88 93 -37 -48 101 -75 6 82 -91 54 45 -90 91 -10 -67 101 -58 -28 86 -96 17 50 -104 60 6 -89 92 -39 -48 101 -72 5 82 -93 55 45 -88 90 -8 -65 101 -58 -26 87 -96 19 51 -106 61 5 -88 90 -39 -50 99 -74 3 82 -91 54 44 -89 90 -8 -64 102 -58 -25 88 -94 20 53 -107 60 5 -93 89 -40 -50 99 -76 1 82 -92 54 44 -90 90 -7 -63 104 -57 -25 89 -93 19 53 -106 63 5 -91 89 -41 -50 96 -76 2 81 -93 54 44 -87 88 -8 -64 103 -57 -24 89 -94 20 53 -106 62 6 -91 90 -42 -54 95 -78 2 80 -94 55 43 -88 92 -6 -63 103 -55 -23 89 -92 22 55 -105 61 6 -91 89 -43 -52 95 -79 0 80 -96 54 42 -88 91 -6 -61 105 -55 -23 90 -91 22 56 -104 61 4 -92 89 -43 -52 94 -80 0 78 -94 52 41 -88 92 -5 -62 107 -55 -23 91 -89 22 55 -106 63 6 -93 89 -44 -55 94 -80 -1 78 -97 54 44 -89 89 -4 -62 107 -54 -22 92 -92 23 57 -102 64 5 -91 88 -44 -57 93 -81 -1 75 -96 51 44 -88 90 -7 -62 106 -52 -21 94 -89 25 57 -105 64 6 -91 89 -46 -56 92 -80 -1 77 -98 51 40 -91 92 -6 -62 107 -51 -19 94 -91 26 59 -103 63 7 -90 87 -46 -55 94 -79 -4 76 -99 50 39 -91 90 -4 -61 107 -52 -20 96 -86 27 58 -102 63 8 -90 89 -44 -56 92 -81 -4 75 -97 48 38 -91 90 -6 -60 106 -52 -19 95 -88 28 60 -103 64 7 -91 87 -41 -55 92 -81 -4 74 -98 48 38 -91 89 -6 -63 105 -50 -17 96 -86 27 60 -102 65 8 -90 88 -45 -55 91 -83 -5 74 -101 47 39 -91 88 -6 -60 107 -52 -19 98 -88 29 60 -100 66 9 -88 88 -43 -55 91 -83 -5 73 -101 49 38 -93 89 -6 -61 105 -53 -19 98 -87 29 62 -100 67 9 -89 89 -45 -54 92 -82 -5 72 -100 46 37 -92 89 -6 -62 106 -51 -18 96 -85 30 60 -98 69 12 -90 88 -43 -55 91 -83 -6 72 -101 46 36 -93 89 -6 -62 106 -50 -18 96 -84 28 61 -97 66 11 -90 90 -43 -54 90 -84 -6 73 -103 47 37 -96 86 -8 -62 107 -53 -17 97 -84 29 60 -98 67 10 -90 91 -42 -55 90 -84 -7 73 -104 44 37 -94 88 -8 -63 106 -53 -18 97 -84 30 61 -97 69 12 -88 91 -44 -53 92 -85 -7 70 -103 45 35 -95 87 -8 -64 107 -50 -17 98 -86 30 62 -98 69 10 -88 88 -41 -57 92 -84 -6 70 -102 45 35 -96 85 -7 -62 106 -52 -17 95 -84 28 64 -99 68 12 -86 92 -40 -56 92 -85 -7 70 -103 44 36 -95 86 -8 -65 106 -54 -18 98 -84 30 64 -97 70 11 -85 91 -42 -55 92 -84 -8 72 -104 45 35 -94 86 -10 -63 106 -52 -18 98 -83 32 64 -95 69 12 -86 91 -41 -55 91 -84 -7 70 -103 47 33 -96 84 -7 -63 105 -53 -18 97 -83 30 63 -96 69 13 -88 91 -41 -55 92 -83 -6 73 -104 44 35 -98 86 -11 -65 106 -52 -17 97 -85 31 63 -96 71 13 -86 92 -43 -54 93 -85 -7 70 -104 44 34 -95 83 -11 -64 106 -54 -17 98 -84 33 64 -95 71 13 -86 91 -43 -55 92 -83 -8 72 -103 44 35 -98 85 -10 -64 107 -53 -20 96 -82 31 63 -96 70 13 -86 91 -42 -54 93 -84 -8 72 -103 43 35 -97 85 -9 -65 105 -53 -17 99 -84 31 67 -96 70 13 -85 92 -42 -53 91 -83 -9 70 -105 44 33 -98 84 -11 -63 105 -51 -17 99 -85 29 63 -97 69 12 -87 90 -40 -55 92 -84 -7 68 -103 45 35 -96 85 -8 -64 106 -52 -19 99 -84 32 65 -97 70 14 -86 91 -41 -55 92 -85 -6 71 -104 44 33 -99 86 -11 -65 106 -51 -18 99 -83 31 64 -96 71 12 -86 92 -40 -53 91 -84 -7 71 -103 43 34 -96 84 -10 -65 104 -54 -19 98 -84 32 65 -97 71 14 -87 91 -42 -53 91 -84 -9 69 -105 42 33 -97 85 -11 -63 105 -52 -17 99 -83 29 63 -97 71 14 -87 92 -41 -54 93 -85 -6 71 -105 41 34 -98 85 -11 -64 105 -53 -18 98 -84 32 63 -97 70 12 -87 91 -42 -53 92 -85 -8 71 -105 44 34 -98 85 -8 -64 105 -53 -19 98 -83 31 64 -96 71 13 -87 91 -41 -53 92 -85 -8 72 -103 43 36 -95 85 -10 -64 105 -53 -16 97 -84 30 64 -97 70 13 -87 92 -43 -55 91 -85 -5 72 -107 46 35 -96 84 -8 -65 105 -54 -19 96 -84 31 64 -95 71 13 -86 93 -42 -55 92 -85 -5 72 -104 45 35 -95 87 -10 -65 106 -52 -19 98 -84 33 61 -95 70 13 -86 90 -41 -55 93 -85 -10 70 -105 44 35 -97 87 -10 -64 107 -51 -17 96 -82 31 62 -97 70 13 -88 91 -40 -53 90 -83 -8 71 -103 45 36 -94 87 -9 -64 106 -50 -17 97 -85 30 64 -98 70 12 -86 91 -44 -54 91 -85 -7 71 -101 46 36 -96 87 -7 -64 105 -53 -18 98 -84 29 64 -97 69 11 -88 91 -42 -57 92 -85 -8 72 -102 45 36 -96 85 -8 -63 107 -52 -17 100 -85 29 62 -96 71 10 -86 90 -43 -56 91 -87 -7 71 -104 45 35 -95 86 -7 -64 106 -51 -17 97 -85 30 64 -99 69 11 -89 91 -42 -55 90 -83 -6 73 -104 45 35 -93 88 -8 -62 106 -52 -18 98 -87 31 61 -98 69 11 -87 89 -44 -55 90 -84 -8 73 -103 46 36 -92 89 -8 -61 106 -52 -17 97 -85 29 60 -97 67 9 -88 90 -42 -56 91 -83 -6 71 -103 47 37 -92 88 -8 -62 105 -51 -19 97 -82 27 63 -100 68 8 -88 88 -45 -54 91 -83 -6 72 -101 47 38 -92 89 -8 -61 106 -51 -19 96 -86 29 61 -99 68 9 -88 90 -44 -55 91 -82 -5 73 -101 48 38 -92 90 -7 -61 108 -51 -17 96 -86 28 59 -101 67 8 -91 87 -44 -55 91 -83 -4 74 -99 48 41 -92 91 -7 -62 108 -51 -20 97 -86 26 59 -101 66 9 -91 87 -45 -56 91 -85 -4 73 -100 50 39 -91 89 -6 -62 108 -53 -20 96 -88 28 59 -102 65 6 -90 89 -45 -57 91 -84 -4 75 -97 49 39 -92 89 -4 -61 107 -53 -19 94 -88 27 58 -104 63 7 -92 88 -43 -55 92 -83 -4 75 -97 50 40 -88 90 -3 -61 106 -52 -20 95 -89 24 55 -104 64 6 -93 86 -43 -55 93 -83 -4 76 -97 49 42 -89 91 -6 -62 108 -53 -21 93 -88 23 57 -103 62 5 -90 90 -44 -55 93 -80 -1 77 -95 53 42 -89 91 -4 -62 106 -54 -21 93 -90 22 54 -105 61 6 -91 89 -42 -54 93 -82 -2 78 -96 51 41 -88 91 -6 -62 106 -53 -20 91 -90 24 55 -105 61 5 -91 90 -42 -55 94 -80 -1 80 -96 51 43 -89 91 -7 -62 106 -56 -22 91 -92 21 53 -107 60 7 -91 90 -44 -53 95 -79 0 80 -94 53 45 -87 93 -5 -60 105 -55 -24 90 -94 20 53 -107 60 4 -92 91 -42 -52 95 -77 2 80 -94 55 45 -88 91 -5 -63 104 -54 -23 89 -92 21 53 -106 63 4 -92 89 -41 -52 96 -78 3 81 -93 56 45 -86 92 -8 -62 104 -58 -24 88 -93 20 52 -106 62 8 -90 89 -42 -52 97 -75 3 82 -91 57 43 -88 91 -8 -65 103 -57 -26 87 -94 18 52 -107 59 6 -92 91 -38 -50 97 -76 6 83 -91 57 45 -89 93 -6 -63 103 -58 -28 87 -96 18 51 -108 59 4 -89 91 -40 -49 98 -72 6 84 -93 56 45 -89 91 -10 -66 100 -59 -26 86 -96 18 51 -108 62 6 -90 93 -39 -46 102 -74 5 84 -90 56 45 -89 91 -8 -66 100 -61 -29 83 -97 16 51 -106 62 7 -89 92 -37 -46 101 -73 7 83 -91 53 44 -89 90 -11 -70 98 -61 -30 84 -96 17 52 -107 62 9 -87 95 -35 -46 104 -68 8 84 -90 56 40 -92 88 -10 -69 95 -63 -32 84 -99 18 53 -106 63 9 -86 95 -33 -42 103 -69 9 84 -91 54 43 -92 87 -12 -71 95 -64 -30 83 -99 17 51 -108 65 12 -85 97 -34 -44 103 -70 9 85 -90 57 41 -92 85 -14 -72 94 -64 -31 84 -100 18 51 -106 67 11 -84 97 -32 -42 105 -70 7 85 -91 54 40 -91 84 -14 -72 94 -65 -33 82 -99 19 53 -103 67 12 -81 96 -32 -42 106 -70 7 84 -92 52 39 -95 84 -18 -73 93 -65 -34 82 -99 17 54 -102 68 14 -80 100 -32 -41 107 -69 5 85 -93 53 37 -98 82 -18 -73 92 -67 -32 84 -96 20 55 -100 70 15 -80 99 -31 -42 104 -70 8 81 -95 48 36 -97 81 -18 -76 94 -66 -33 83 -94 22 57 -101 70 15 -78 102 -29 -39 106 -70 5 81 -97 48 35 -100 80 -20 -75 91 -66 -31 84 -94 22 60 -98 72 19 -79 101 -30 -39 105 -71 2 79 -95 45 31 -102 77 -21 -77 93 -67 -32 86 -94 24 59 -96 75 20 -77 102 -30 -42 104 -72 4 78 -97 43 32 -102 78 -20 -76 91 -64 -31 87 -90 24 61 -94 76 19 -76 103 -31 -42 101 -73 1 77 -103 45 30 -102 77 -22 -77 93 -64 -28 91 -89 27 63 -93 77 19 -77 103 -30 -42 100 -74 -1 75 -102 43 30 -104 78 -21 -77 94 -62 -27 90 -88 30 64 -94 77 21 -78 102 -33 -43 102 -77 -4 74 -103 40 30 -103 76 -19 -74 97 -62 -26 92 -87 31 66 -91 76 20 -76 101 -33 -46 96 -77 -4 71 -105 40 29 -102 78 -19 -74 97 -59 -24 93 -86 30 67 -92 76 22 -79 100 -34 -49 96 -80 -4 70 -105 40 30 -103 78 -19 -70 99 -56 -23 96 -83 32 66 -93 76 18 -79 98 -35 -49 96 -82 -6 70 -107 39 28 -101 80 -14 -70 101 -54 -21 98 -83 32 66 -93 75 18 -81 95 -39 -51 95 -83 -6 69 -105 40 30 -102 81 -13 -66 102 -56 -17 97 -82 34 65 -92 75 17 -81 95 -39 -51 92 -86 -8 70 -104 40 30 -98 83 -13 -66 104 -53 -18 96 -83 32 64 -94 72 16 -85 93 -41 -56 91 -84 -7 68 -105 41 32 -96 84 -11 -66 104 -51 -17 99 -84 30 65 -95 71 13 -86 91 -42 -57 91 -84 -7 71 -104 44 34 -95 87 -8 -60 107 -52 -17 97 -83 30 63 -98 67 9 -88 90 -45 -56 92 -85 -5 71 -101 44 36 -93 88 -7 -62 109 -51 -18 98 -86 26 63 -101 68 9 -90 88 -44 -57 89 -83 -6 73 -101 47 38 -93 91 -6 -60 108 -50 -18 96 -87 28 57 -103 65 7 -91 88 -44 -56 94 -81 -4 77 -98 49 40 -91 90 -5 -61 109 -52 -19 95 -86 25 58 -102 63 5 -92 87 -44 -54 93 -82 -2 78 -98 50 41 -89 91 -3 -59 106 -54 -21 93 -91 24 55 -105 62 4 -92 87 -46 -56 95 -79 0 79 -94 53 44 -87 92 -3 -59 105 -55 -22 90 -92 20 54 -106 61 4 -92 87 -42 -53 98 -77 2 82 -92 56 45 -86 92 -7 -62 103 -58 -25 90 -95 21 52 -107 61 6 -92 87 -40 -51 97 -74 4 84 -93 56 45 -87 92 -7 -64 102 -59 -26 86 -96 18 51 -108 60 5 -89 92 -38 -49 99 -74 6 84 -93 56 44 -89 89 -7 -66 102 -62 -28 85 -97 18 52 -109 61 9 -89 91 -35 -47 102 -71 8 85 -90 55 44 -87 87 -11 -69 97 -63 -29 82 -99 19 52 -106 64 9 -86 95 -35 -42 106 -69 8 87 -91 56 42 -90 85 -12 -71 95 -65 -32 82 -98 18 53 -105 65 12 -82 97 -32 -42 104 -69 8 85 -92 53 39 -93 83 -17 -72 95 -65 -32 82 -99 18 52 -102 66 13 -82 99 -31 -42 107 -67 8 85 -94 53 38 -96 80 -18 -77 93 -65 -32 84 -96 21 57 -101 70 16 -78 102 -28 -41 106 -69 7 83 -95 48 36 -100 79 -20 -78 91 -68 -33 84 -96 22 57 -98 72 18 -77 101 -29 -41 104 -69 5 79 -96 45 34 -103 76 -19 -76 93 -67 -32 86 -92 23 60 -96 73 18 -77 104 -30 -40 103 -72 2 78 -100 44 31 -100 77 -21 -76 92 -65 -28 88 -91 28 61 -94 75 22 -75 101 -30 -39 105 -74 0 74 -102 42 30 -103 76 -20 -75 92 -60 -25 91 -87 29 65 -94 78 20 -76 101 -33 -45 99 -78 -3 73 -105 40 29 -101 77 -19 -72 98 -60 -25 90 -87 29 65 -90 74 20 -78 101 -34 -46 97 -82 -5 72 -107 42 29 -101 78 -17 -72 100 -57 -20 95 -87 33 67 -91 74 18 -79 97 -38 -50 94 -83 -7 69 -106 42 29 -101 81 -14 -68 100 -53 -19 99 -81 33 67 -94 74 16 -82 95 -41 -53 93 -84 -11 69 -106 42 30 -99 82 -13 -65 105 -51 -19 99 -83 32 66 -95 71 15 -85 92 -41 -53 91 -85 -7 69 -103 42 34 -96 83 -11 -64 106 -49 -17 99 -83 29 63 -97 70 12 -87 91 -43 -56 88 -86 -6 69 -103 45 38 -93 86 -7 -61 110 -50 -17 96 -84 28 60 -99 67 7 -91 88 -45 -56 90 -83 -8 73 -102 49 40 -92 91 -6 -63 107 -50 -18 96 -88 28 58 -102 63 7 -92 88 -44 -56 91 -83 -5 75 -98 51 42 -89 91 -5 -59 108 -53 -20 93 -89 25 57 -106 63 4 -94 87 -45 -56 94 -80 0 79 -94 56 44 -86 93 -5 -62 105 -55 -22 90 -92 21 53 -107 61 3 -92 87 -42 -52 95 -75 3 81 -93 54 46 -87 90 -7 -63 104 -57 -26 85 -95 19 52 -109 61 6 -92 90 -39 -49 99 -73 6 83 -92 56 45 -87 91 -7 -65 100 -60 -31 85 -97 17 51 -108 60 7 -89 94 -36 -45 101 -70 8 85 -91 57 44 -89 89 -10 -69 97 -64 -31 84 -99 16 51 -106 62 9 -86 96 -33 -44 103 -71 7 86 -90 56 41 -94 86 -15 -71 95 -65 -32 83 -99 17 53 -107 66 13 -83 98 -31 -42 106 -70 8 84 -95 53 38 -93 83 -17 -75 94 -66 -32 83 -97 18 54 -102 70 13 -81 102 -30 -41 106 -66 6 82 -94 50 37 -97 82 -20 -76 92 -66 -33 84 -95 20 59 -98 73 18 -76 103 -27 -40 106 -70 5 79 -99 47 33 -98 76 -21 -78 92 -66 -29 85 -93 25 61 -97 74 19 -77 103 -29 -40 103 -76 -1 75 -99 42 29 -102 76 -20 -77 94 -64 -28 91 -89 27 64 -95 76 21 -75 103 -30 -43 102 -78 -1 72 -103 43 29 -103 78 -21 -74 96 -61 -24 92 -87 32 66 -90 76 22 -79 99 -34 -47 96 -80 -5 69 -104 40 28 -103 78 -19 -73 99 -57 -22 96 -86 32 67 -94 75 18 -79 97 -35 -49 94 -84 -8 68 -107 40 27 -100 82 -14 -68 102 -56 -18 97 -83 34 67 -92 73 17 -84 95 -41 -53 91 -84 -7 71 -109 40 34 -97 84 -12 -64 107 -51 -18 98 -81 31 65 -95 72 12 -87 90 -42 -53 90 -84 -6 69 -103 45 34 -94 87 -7 -64 108 -51 -15 99 -83 31 63 -100 69 9 -90 88 -44 -57 89 -86 -7 72 -100 48 38 -91 90 -7 -60 109 -51 -18 95 -86 27 59 -103 65 5 -92 87 -44 -55 92 -82 -4 74 -97 52 41 -89 92 -5 -61 105 -52 -21 93 -88 24 55 -105 61 3 -92 88 -45 -53 94 -79 0 80 -94 53 46 -89 92 -4 -62 104 -55 -23 87 -93 20 52 -107 61 4 -93 89 -40 -51 98 -77 2 83 -92 56 46 -87 93 -7 -64 102 -58 -28 86 -96 15 51 -109 59 6 -90 91 -39 -46 101 -71 6 84 -88 57 45 -89 88 -11 -68 98 -61 -29 85 -97 16 51 -108 63 9 -87 96 -36 -45 105 -69 7 86 -89 52 43 -92 86 -13 -70 95 -64 -32 82 -100 16 52 -106 66 12 -83 100 -32 -42 107 -67 9 84 -91 52 40 -95 82 -16 -73 92 -66 -35 83 -98 19 53 -101 67 16 -79 103 -31 -39 106 -71 5 82 -94 49 35 -100 81 -19 -75 92 -65 -31 84 -94 23 59 -98 74 18 -77 103 -29 -39 106 -72 6 80 -100 44 32 -101 78 -20 -76 94 -65 -28 88 -92 28 63 -95 74 22 -77 105 -30 -41 104 -74 1 76 -102 42 30 -102 78 -20 -75 95 -61 -26 90 -86 30 65 -93 77 19 -78 100 -30 -46 97 -77 -3 70 -107 41 30 -102 77 -18 -73 99 -60 -21 94 -83 33 69 -91 75 19 -80 98 -34 -50 95 -82 -6 71 -106 41 28 -103 79 -14 -69 102 -55 -18 98 -82 34 67 -95 74 18 -81 93 -39 -54 90 -86 -9 67 -105 43 31 -99 85 -10 -65 106 -51 -15 99 -82 32 64 -96 70 12 -86 91 -42 -55 89 -84 -9 69 -104 46 35 -93 87 -7 -61 107 -51 -15 97 -84 29 61 -102 67 10 -91 87 -44 -58 90 -86 -7 71 -100 48 41 -91 91 -3 -61 107 -50 -19 95 -86 25 57 -105 63 6 -93 86 -46 -55 93 -82 -2 78 -97 53 43 -88 93 -4 -62 107 -54 -22 93 -92 22 53 -108 62 3 -92 86 -43 -54 96 -78 2 81 -91 55 44 -87 93 -4 -62 104 -57 -27 86 -95 18 51 -109 59 5 -90 91 -40 -49 100 -71 7 85 -90 57 45 -88 91 -6 -68 99 -62 -30 84 -98 17 51 -109 64 8 -88 95 -34 -45 105 -70 9 86 -90 56 43 -92 87 -13 -72 96 -62 -34 82 -98 18 51 -105 66 13 -84 100 -31 -43 107 -67 9 83 -92 54 39 -93 80 -18 -75 92 -66 -34 81 -97 19 54 -101 69 15 -79 102 -29 -41 106 -70 6 82 -95 48 35 -99 79 -19 -78 90 -66 -29 83 -94 23 60 -96 73 20 -75 104 -28 -40 105 -74 3 77 -100 44 31 -103 76 -22 -77 93 -64 -27 89 -89 29 64 -93 77 20 -76 104 -30 -43 102 -77 -3 73 -104 42 29 -104 76 -21 -75 96 -60 -27 93 -85 31 69 -90 76 21 -78 100 -33 -48 98 -81 -5 72 -107 40 30 -102 79 -15 -71 100 -57 -20 95 -82 34 65 -92 74 18 -81 98 -38 -52 94 -83 -7 69 -107 41 31 -100 82 -10 -65 105 -53 -17 100 -82 35 65 -93 71 12 -87 93 -43 -57 91 -86 -8 70 -104 44 35 -94 87 -8 -63 109 -51 -17 99 -84 30 62 -98 68 11 -89 88 -44 -56 90 -85 -6 74 -100 48 39 -89 90 -5 -59 110 -51 -18 98 -88 27 59 -102 62 5 -94 86 -44 -57 93 -80 -3 80 -94 53 44 -86 92 -5 -58 106 -52 -21 94 -92 21 53 -105 58 4 -92 88 -43 -52 97 -76 3 84 -91 56 45 -86 93 -7 -65 103 -58 -26 87 -95 18 52 -109 60 6 -89 89 -39 -49 100 -73 7 84 -88 57 45 -89 89 -10 -67 99 -62 -30 84 -97 18 51 -107 62 9 -87 95 -36 -42 106 -70 10 86 -91 54 42 -92 86 -14 -73 97 -67 -34 83 -99 17 52 -104 67 14 -82 101 -31 -41 106 -70 7 83 -93 52 37 -97 82 -18 -76 89 -68 -35 85 -96 20 54 -98 72 18 -77 104 -27 -39 106 -71 6 79 -98 47 31 -100 76 -20 -78 92 -67 -31 86 -93 27 63 -94 77 22 -76 103 -30 -42 103 -75 0 74 -103 42 29 -104 74 -22 -74 94 -63 -24 92 -87 30 67 -91 77 21 -77 103 -32 -47 99 -80 -4 72 -105 41 28 -105 77 -17 -72 99 -58 -21 96 -83 33 65 -92 77 20 -79 97 -38 -51 93 -83 -9 69 -107 40 28 -102 82 -14 -66 104 -55 -16 99 -83 32 67 -95 73 15 -85 92 -41 -54 91 -85 -8 69 -106 44 33 -95 86 -7 -64 107 -50 -15 96 -84 30 63 -98 67 10 -89 88 -42 -58 91 -82 -6 73 -99 48 39 -90 90 -4 -60 109 -52 -18 95 -87 26 57 -102 62 6 -94 86 -44 -56 92 -81 0 77 -95 52 43 -88 94 -4 -61 105 -53 -22 91 -93 21 53 -107 59 3 -92 89 -43 -51 96 -76 4 82 -92 57 46 -87 91 -5 -64 102 -60 -26 86 -97 18 50 -110 59 6 -91 94 -38 -47 104 -71 9 85 -90 59 45 -87 88 -11 -69 97 -65 -31 81 -100 15 48 -106 64 9 -84 98 -31 -42 106 -70 11 85 -91 54 40 -94 84 -16 -73 94 -67 -35 80 -98 18 53 -102 68 14 -80 101 -27 -40 108 -69 7 81 -96 49 36 -98 77 -21 -77 90 -68 -33 83 -93 23 60 -97 73 19 -75 105 -29 -40 106 -72 3 77 -101 43 29 -103 76 -21 -75 93 -64 -30 89 -90 28 66 -93 78 20 -75 104 -29 -44 100 -77 -3 74 -104 38 29 -104 76 -20 -73 98 -59 -23 95 -84 31 68 -90 77 19 -79 101 -37 -52 94 -83 -9 68 -106 40 30 -101 81 -14 -67 103 -54 -18 97 -82 34 67 -95 73 15 -83 94 -42 -54 93 -88 -10 68 -104 41 34 -98 86 -10 -63 109 -52 -16 99 -83 33 63 -98 68 10 -91 90 -46 -59 89 -85 -7 72 -102 48 39 -91 91 -5 -59 107 -50 -16 96 -87 26 57 -103 62 5 -93 86 -45 -57 93 -82 -1 77 -94 54 43 -87 94 -2 -62 108 -55 -22 90 -93 23 53 -106 60 5 -91 88 -43 -50 97 -77 4 83 -93 58 46 -86 93 -8 -62 103 -60 -27 87 -97 16 49 -110 59 4 -88 91 -38 -44 102 -69 9 84 -88 57 45 -89 87 -12 -71 95 -65 -32 81 -99 16 50 -107 64 11 -85 99 -33 -42 108 -69 10 86 -93 53 39 -97 82 -16 -77 91 -69 -33 83 -97 19 55 -100 68 16 -80 102 -30 -39 106 -69 6 80 -96 46 33 -99 79 -21 -77 91 -68 -33 86 -93 25 61 -96 76 21 -78 104 -30 -40 103 -74 0 75 -100 41 30 -103 76 -22 -77 93 -62 -27 91 -88 31 67 -93 78 21 -77 102 -32 -46 100 -80 -5 70 -107 41 27 -104 77 -16 -72 99 -56 -21 98 -82 36 67 -93 77 20 -80 96 -37 -50 91 -84 -7 67 -106 41 32 -99 82 -11 -67 105 -50 -16 100 -82 35 66 -96 72 13 -86 90 -44 -58 90 -87 -8 70 -104 45 37 -94 88 -6 -60 109 -49 -17 98 -85 28 59 -100 65 8 -91 88 -47 -57 91 -84 -5 75 -98 52 41 -88 92 -4 -61 109 -54 -19 94 -91 21 54 -107 57 4 -94 87 -45 -53 93 -77 1 82 -92 56 46 -87 92 -6 -61 103 -60 -26 87 -97 18 48 -107 59 5 -92 91 -40 -50 101 -73 8 85 -88 58 46 -88 89 -10 -67 97 -64 -32 82 -100 16 49 -107 65 9 -85 97 -31 -41 105 -69 9 85 -91 54 41 -95 84 -16 -72 93 -68 -33 81 -98 17 53 -101 69 15 -79 101 -28 -39 107 -68 7 81 -96 49 34 -100 77 -19 -77 90 -66 -32 86 -94 25 62 -92 75 20 -76 105 -30 -41 105 -72 0 76 -101 43 32 -104 74 -21 -76 93 -62 -27 90 -86 31 67 -92 79 23 -78 101 -32 -48 97 -79 -5 70 -108 40 27 -101 77 -18 -72 99 -57 -19 95 -82 33 66 -89 78 18 -81 94 -39 -52 92 -86 -10 66 -107 41 31 -99 83 -12 -66 105 -50 -15 100 -82 33 65 -95 72 12 -89 91 -43 -57 89 -86 -7 69 -104 46 37 -92 88 -5 -60 107 -50 -16 98 -86 28 60 -101 65 9 -93 86 -46 -56 89 -82 -3 74 -97 53 42 -87 95 -3 -59 106 -53 -21 91 -92 22 54 -108 60 4 -93 86 -43 -54 95 -76 5 83 -90 57 46 -86 91 -5 -65 103 -60 -26 87 -98 16 51 -110 61 6 -89 91 -38 -44 103 -70 8 85 -90 55 45 -90 85 -11 -70 95 -65 -33 82 -99 15 51 -106 65 11 -83 100 -30 -43 105 -68 8 86 -91 53 37 -95 82 -19 -75 92 -66 -33 82 -97 20 56 -99 71 17 -78 104 -27 -40 106 -70 4 79 -98 45 32 -103 75 -21 -78 91 -65 -30 89 -90 27 63 -94 77 20 -75 104 -30 -42 102 -77 -2 73 -103 41 27 -105 76 -20 -75 96 -60 -24 95 -84 32 65 -92 76 21 -78 97 -36 -48 93 -82 -7 67 -106 37 28 -103 80 -15 -68 101 -53 -17 99 -81 33 66 -92 73 15 -85 93 -44 -54 89 -85 -8 70 -105 46 34 -95 89 -8 -60 110 -49 -16 99 -84 30 62 -100 67 7 -92 88 -46 -57 91 -86 -6 73 -100 49 41 -89 92 -2 -59 110 -49 -20 94 -90 24 55 -105 59 4 -93 85 -45 -54 96 -78 -1 80 -92 55 45 -87 93 -4 -62 105 -58 -27 87 -95 17 49 -108 60 5 -91 89 -41 -47 103 -72 7 84 -88 56 45 -87 91 -11 -69 98 -64 -32 81 -100 16 50 -106 62 10 -85 97 -34 -41 106 -67 9 86 -92 52 39 -94 82 -17 -74 92 -68 -33 83 -98 18 55 -99 70 16 -78 103 -27 -38 107 -69 6 82 -98 48 33 -102 77 -21 -78 92 -67 -32 88 -92 27 65 -94 76 20 -76 104 -28 -42 103 -74 1 73 -103 41 30 -103 76 -22 -72 96 -61 -27 94 -84 33 68 -90 78 20 -80 100 -34 -50 96 -83 -8 68 -108 38 29 -101 79 -15 -68 103 -53 -18 99 -80 35 70 -93 74 16 -84 91 -44 -57 89 -86 -10 69 -106 44 33 -97 87 -7 -62 109 -51 -16 100 -82 30 65 -98 66 8 -91 86 -45 -58 89 -86 -4 73 -99 51 40 -88 93 -4 -60 110 -51 -20 95 -89 24 56 -106 59 3 -93 86 -43 -53 95 -79 0 80 -91 58 45 -85 95 -5 -63 104 -59 -27 87 -97 18 50 -109 59 6 -91 91 -39 -47 103 -71 8 87 -90 57 45 -89 89 -10 -68 96 -64 -32 81 -99 19 50 -108 63 12 -82 97 -33 -39 107 -67 10 86 -92 53 39 -96 81 -18 -74 89 -68 -36 82 -96 20 57 -99 73 19 -77 103 -28 -39 106 -71 6 78 -97 45 32 -103 76 -22 -77 92 -66 -29 88 -91 29 64 -91 77 21 -77 102 -29 -43 101 -75 -1 71 -104 39 29 -104 76 -19 -73 96 -59 -24 97 -83 35 67 -89 78 20 -79 101 -36 -52 93 -82 -10 68 -108 38 32 -101 82 -14 -64 106 -52 -16 101 -82 32 66 -95 72 14 -86 89 -43 -56 89 -87 -9 69 -105 46 35 -93 88 -5 -58 111 -50 -16 97 -84 28 59 -101 62 7 -93 86 -47 -58 91 -84 -3 77 -96 54 43 -88 95 -2 -58 107 -55 -21 90 -94 21 54 -108 58 2 -93 86 -42 -53 97 -75 4 83 -89 58 45 -87 91 -6 -64 102 -61 -29 83 -99 17 49 -108 61 10 -88 94 -36 -44 105 -69 9 86 -91 57 43 -91 86 -13 -73 93 -67 -34 81 -98 17 54 -104 68 14 -80 102 -29 -38 107 -68 7 83 -95 50 36 -99 77 -21 -77 90 -66 -31 86 -95 26 59 -96 76 21 -75 104 -27 -39 104 -74 2 76 -103 41 28 -105 74 -21 -75 95 -63 -26 93 -88 31 68 -92 78 21 -75 100 -34 -49 95 -82 -6 69 -106 40 26 -102 79 -16 -69 102 -55 -18 100 -81 35 69 -93 75 16 -84 94 -42 -54 88 -86 -7 69 -105 46 35 -96 87 -8 -61 108 -49 -15 100 -83 30 63 -100 66 6 -91 87 -45 -58 90 -84 -5 75 -98 51 42 -87 94 -3 -60 107 -51 -19 94 -90 24 54 -108 60 1 -94 87 -43 -55 95 -79 2 82 -93 56 47 -85 92 -5 -65 101 -60 -28 85 -98 16 50 -109 59 5 -90 92 -37 -46 103 -73 9 88 -89 57 44 -89 87 -15 -71 95 -64 -32 82 -99 16 52 -104 65 11 -82 100 -30 -41 107 -67 9 84 -93 49 35 -97 78 -19 -76 89 -69 -34 81 -96 22 61 -97 75 20 -76 105 -28 -40 103 -73 2 77 -103 43 28 -104 75 -23 -76 93 -65 -25 90 -88 29 68 -90 78 22 -76 101 -34 -46 96 -81 -5 69 -105 38 27 -105 78 -16 -69 101 -56 -19 99 -82 34 68 -92 75 16 -82 92 -41 -54 89 -85 -10 69 -106 43 35 -97 87 -9 -61 108 -49 -15 98 -82 29 61 -98 67 10 -91 88 -47 -56 89 -83 -6 75 -99 49 41 -88 92 -1 -59 110 -51 -20 93 -90 23 53 -105 60 3 -95 87 -42 -54 95 -75 2 81 -91 57 46 -85 94 -6 -64 104 -58 -28 87 -99 17 52 -109 58 5 -90 94 -35 -44 102 -70 9 87 -87 57 47 -92 87 -11 -71 97 -66 -32 81 -101 16 50 -105 66 14 -81 99 -29 -39 111 -69 8 82 -93 50 37 -98 79 -18 -77 90 -69 -34 83 -94 22 60 -97 76 20 -76 104 -27 -41 103 -74 1 76 -103 44 29 -104 74 -22 -78 94 -61 -26 94 -85 32 67 -89 78 20 -78 100 -35 -48 96 -81 -8 69 -108 39 27 -103 78 -14 -68 103 -55 -18 100 -81 35 68 -93 72 16 -85 93 -42 -56 89 -89 -9 69 -105 43 34 -96 86 -5 -59 110 -51 -15 100 -85 30 60 -102 62 8 -92 85 -46 -57 90 -83 -5 76 -97 53 43 -87 94 -2 -58 106 -52 -24 91 -90 20 54 -107 59 2 -93 87 -41 -51 97 -74 6 84 -89 57 46 -86 92 -7 -66 99 -62 -31 83 -99 15 49 -110 61 7 -88 95 -34 -43 105 -68 9 87 -91 56 41 -92 84 -17 -75 94 -67 -34 80 -97 19 55 -102 68 15 -77 100 -27 -39 108 -69 6 82 -97 49 33 -102 75 -23 -78 90 -67 -32 86 -92 26 62 -94 76 21 -75 105 -28 -41 102 -76 -2 72 -105 40 26 -104 76 -21 -75 95 -60 -23 97 -84 34 68 -90 76 21 -80 99 -36 -50 92 -84 -8 68 -110 38 29 -100 81 -11 -66 107 -51 -17 98 -80 33 66 -94 70 14 -88 88 -45 -58 89 -87 -7 72 -103 46 38 -92 92 -5 -61 111 -49 -16 95 -88 25 57 -105 63 4 -95 85 -44 -57 94 -82 -1 79 -93 56 46 -85 93 -3 -62 106 -56 -26 88 -96 17 47 -109 59 2 -90 88 -39 -49 103 -73 5 87 -88 57 46 -89 89 -11 -69 96 -65 -33 82 -101 15 51 -107 63 10 -83 101 -31 -40 108 -67 8 86 -90 51 38 -96 80 -19 -77 93 -70 -33 83 -96 22 58 -97 75 22 -76 104 -27 -40 105 -71 2 76 -103 43 28 -104 74 -22 -76 94 -63 -26 92 -87 30 66 -90 77 21 -74 101 -33 -47 97 -83 -6 68 -108 41 28 -103 80 -17 -69 101 -53 -16 99 -80 36 70 -93 72 16 -83 93 -42 -56 89 -86 -10 68 -106 44 32 -94 88 -5 -61 108 -51 -15 100 -84 28 60 -99 64 7 -93 85 -47 -57 90 -85 -4 77 -96 51 40 -87 93 -3 -58 109 -53 -22 90 -93 20 51 -110 59 4 -94 88 -42 -51 97 -74 6 84 -89 58 46 -87 92 -8 -67 99 -63 -31 83 -100 15 50 -108 63 9 -87 98 -33 -39 105 -67 8 85 -90 55 41 -94 81 -17 -75 91 -68 -33 81 -98 21 57 -100 72 17 -78 105 -26 -38 107 -70 5 79 -99 45 31 -103 75 -22 -77 91 -64 -29 89 -91 29 66 -91 78 24 -76 104 -30 -43 99 -78 -6 71 -107 41 26 -104 77 -18 -71 99 -57 -19 97 -81 32 69 -93 75 18 -82 95 -40 -51 91 -86 -10 68 -107 41 33 -96 86 -8 -63 107 -51 -14 99 -83 31 62 -99 67 7 -91 85 -47 -58 88 -85 -5 73 -100 51 42 -87 94 -3 -58 110 -53 -20 91 -89 23 54 -105 60 2 -93 88 -43 -51 97 -76 3 84 -91 58 44 -87 92 -7 -65 100 -60 -30 83 -98 16 50 -110 62 7 -86 96 -32 -43 106 -67 10 87 -89 56 42 -95 84 -15 -74 91 -68 -33 80 -99 19 54 -101 70 17 -78 105 -27 -39 108 -69 6 81 -97 45 31 -100 74 -22 -79 89 -68 -32 86 -91 29 65 -93 77 24 -75 102 -31 -43 99 -79 -2 69 -105 38 26 -103 74 -19 -71 101 -56 -20 96 -82 35 69 -92 76 19 -80 95 -39 -53 91 -87 -11 67 -107 42 32 -97 84 -10 -62 108 -50 -13 101 -82 31 62 -99 67 7 -91 87 -47 -57 88 -84 -7 73 -99 52 41 -88 92 0 -60 109 -53 -20 93 -88 21 54 -109 59 3 -94 86 -42 -53 98 -76 4 83 -91 56 46 -86 94 -5 -66 99 -59 -30 82 -99 13 50 -111 61 8 -86 95 -34 -43 104 -67 10 86 -91 55 39 -93 84 -17 -75 92 -68 -35 81 -97 18 56 -100 71 18 -78 105 -27 -37 108 -70 7 81 -98 44 32 -103 75 -23 -79 90 -65 -30 87 -89 27 65 -92 79 23 -76 104 -29 -44 100 -81 -5 70 -105 38 27 -106 75 -19 -70 101 -57 -19 98 -82 36 68 -90 76 17 -82 93 -41 -54 90 -85 -14 68 -106 41 33 -94 87 -10 -63 107 -50 -14 99 -83 28 61 -101 65 8 -91 85 -46 -57 89 -83 -5 76 -97 53 44 -85 94 -4 -60 108 -54 -21 91 -92 19 50 -108 59 3 -92 87 -43 -51 99 -73 5 85 -88 59 47 -86 91 -6 -68 100 -63 -31 84 -101 15 50 -107 61 8 -85 98 -31 -42 105 -67 9 88 -91 55 40 -95 80 -17 -76 90 -69 -35 81 -97 22 56 -99 71 19 -77 106 -27 -39 107 -71 4 78 -100 41 31 -103 75 -21 -78 93 -64 -28 91 -87 31 67 -89 81 22 -75 102 -34 -46 95 -82 -7 68 -108 36 29 -103 81 -16 -70 102 -54 -18 99 -80 35 68 -93 75 14 -84 91 -43 -58 91 -87 -11 68 -103 43 36 -92 89 -6 -60 111 -48 -15 98 -83 28 59 -103 63 5 -94 86 -48 -56 92 -81 -3 79 -93 54 45 -87 94 -2 -61 104 -55 -25 86 -96 16 52 -111 60 4 -93 91 -39 -48 101 -72 7 86 -88 58 46 -86 88 -11 -70 96 -66 -33 81 -100 15 53 -107 66 11 -82 100 -29 -40 108 -70 10 84 -94 49 36 -99 77 -21 -80 89 -69 -32 84 -93 25 62 -95 74 22 -75 106 -28 -39 103 -75 2 76 -103 38 29 -107 74 -20 -75 96 -60 -23 96 -83 33 69 -89 78 20 -78 97 -37 -50 93 -84 -9 67 -109 40 29 -100 84 -12 -66 106 -48 -17 101 -81 32 66 -96 69 10 -90 88 -46 -57 88 -87 -7 74 -101 48 39 -89 94 -4 -57 108 -51 -18 95 -89 24 56 -106 60 2 -94 85 -43 -53 95 -76 3 83 -89 59 48 -84 93 -5 -63 101 -62 -29 84 -99 15 48 -109 59 6 -89 94 -33 -42 106 -67 10 88 -87 56 41 -93 83 -17 -75 90 -71 -36 81 -100 19 56 -101 71 18 -77 104 -27 -39 108 -69 6 80 -98 44 29 -104 75 -23 -79 89 -66 -30 91 -89 29 65 -91 79 24 -74 103 -29 -44 99 -80 -6 68 -109 37 26 -102 78 -19 -72 101 -54 -18 99 -81 35 67 -92 77 16 -86 91 -45 -55 88 -87 -11 70 -105 42 34 -95 89 -7 -58 109 -48 -15 99 -86 30 59 -102 64 2 -94 86 -47 -57 91 -83 -2 74 -93 52 46 -85 94 -4 -60 105 -55 -24 87 -94 19 51 -107 59 3 -93 89 -39 -49 101 -69 9 88 -90 57 47 -88 89 -11 -71 96 -65 -34 81 -100 17 50 -106 65 14 -82 102 -27 -39 109 -67 9 83 -93 49 36 -100 78 -23 -79 90 -68 -32 85 -95 25 62 -93 78 22 -73 107 -25 -42 104 -74 -1 72 -106 38 25 -105 74 -20 -75 97 -60 -22 97 -81 35 70 -89 78 20 -79 97 -39 -55 90 -86 -9 66 -109 40 32 -99 84 -8 -62 106 -49 -14 101 -83 31 64 -98 66 7 -91 87 -47 -57 88 -83 -4 73 -99 50 43 -87 94 -2 -57 108 -51 -18 92 -93 22 54 -109 59 2 -94 87 -43 -52 98 -73 5 85 -88 58 47 -87 92 -7 -66 98 -62 -31 83 -102 14 48 -108 62 8 -86 99 -32 -42 107 -67 11 84 -91 52 39 -96 80 -21 -80 89 -70 -35 80 -97 23 57 -96 73 23 -77 105 -26 -39 104 -71 2 75 -101 42 28 -106 74 -21 -78 93 -63 -26 92 -84 32 68 -89 78 24 -75 101 -34 -49 95 -83 -8 68 -110 37 29 -102 81 -14 -66 105 -51 -16 101 -81 33 65 -95 69 13 -89 88 -47 -57 89 -86 -11 70 -102 48 40 -91 91 -3 -59 110 -50 -17 94 -90 23 55 -108 61 2 -93 86 -45 -56 95 -75 4 83 -91 57 47 -86 93 -5 -63 101 -60 -30 83 -100 15 50 -110 60 7 -89 95 -32 -42 107 -67 10 86 -90 54 42 -93 82 -17 -74 89 -68 -35 81 -98 19 55 -99 73 18 -76 106 -28 -37 109 -70 3 79 -101 44 28 -105 76 -22 -77 92 -65 -27 92 -87 32 68 -90 78 21 -76 102 -33 -47 96 -81 -9 66 -111 37 28 -104 79 -16 -69 103 -53 -15 101 -79 35 67 -94 71 12 -85 91 -45 -59 89 -86 -10 68 -103 47 37 -91 91 -3 -57 110 -47 -15 96 -88 24 55 -106 60 3 -96 85 -46 -54 93 -80 1 83 -91 58 49 -85 94 -3 -63 102 -57 -28 84 -98 16 46 -109 59 6 -87 94 -34 -43 107 -67 10 88 -88 58 42 -94 86 -16 -73 92 -69 -36 80 -100 18 56 -102 71 19 -76 105 -27 -39 108 -69 7 79 -98 45 30 -105 74 -21 -78 91 -66 -28 90 -87 29 67 -91 78 22 -74 103 -33 -47 97 -82 -9 67 -107 39 27 -103 80 -16 -67 103 -53 -16 100 -80 35 69 -92 74 15 -87 88 -43 -58 88 -87 -9 70 -104 46 35 -91 90 -6 -59 111 -48 -16 96 -87 25 56 -104 59 3 -96 84 -47 -56 93 -81 1 83 -93 57 46 -84 93 -3 -62 103 -58 -25 84 -97 17 47 -111 59 5 -88 95 -36 -42 105 -69 11 87 -89 57 42 -91 84 -15 -74 94 -70 -35 80 -97 18 55 -100 72 21 -78 104 -26 -39 108 -69 5 80 -99 43 29 -104 74 -23 -77 91 -65 -29 90 -88 31 68 -91 77 21 -77 100 -34 -48 97 -82 -6 66 -108 38 28 -102 78 -15 -68 103 -52 -16 100 -82 35 68 -92 71 13 -87 90 -44 -58 87 -86 -10 73 -102 46 40 -91 90 -4 -56 111 -48 -14 96 -87 25 56 -108 59 4 -97 83 -47 -57 92 -79 0 83 -91 59 47 -84 95 -6 -63 103 -59 -28 84 -98 14 47 -111 60 4 -88 94 -33 -42 106 -68 10 87 -89 56 42 -93 82 -19 -75 89 -69 -35 80 -99 18 56 -100 71 18 -76 106 -26 -37 107 -71 4 78 -99 43 29 -105 72 -23 -78 94 -64 -27 91 -86 32 67 -88 79 23 -76 100 -33 -48 95 -83 -10 68 -109 37 27 -102 80 -13 -65 104 -52 -15 101 -80 34 67 -95 69 11 -88 87 -45 -58 87 -88 -9 70 -102 49 40 -90 94 -4 -57 110 -50 -19 94 -89 23 56 -107 61 1 -94 85 -45 -52 97 -76 3 85 -89 62 49 -85 92 -5 -67 100 -64 -31 83 -98 15 48 -109 60 8 -86 97 -33 -40 108 -66 9 86 -90 54 40 -96 79 -20 -76 90 -69 -35 83 -97 21 60 -97 76 20 -76 106 -27 -39 106 -73 2 75 -105 41 28 -106 75 -23 -78 94 -60 -25 92 -82 31 69 -91 78 19 -78 98 -35 -51 92 -85 -11 66 -109 39 30 -101 82 -10 -63 107 -49 -14 102 -80 30 66 -97 69 8 -91 87 -48 -58 87 -85 -5 73 -97 52 43 -87 94 -2 -57 109 -51 -21 91 -93 20 51 -107 57 1 -95 87 -43 -49 101 -73 6 87 -88 59 46 -86 90 -10 -67 97 -65 -32 80 -101 15 49 -105 64 13 -83 101 -29 -38 109 -68 10 85 -95 49 35 -100 77 -21 -81 90 -68 -34 85 -93 25 60 -93 77 21 -76 105 -27 -40 103 -75 -3 73 -107 38 26 -106 77 -21 -72 98 -58 -20 98 -83 34 71 -88 77 18 -81 92 -39 -53 89 -88 -12 68 -106 43 33 -95 88 -6 -58 111 -48 -13 100 -83 30 59 -100 63 5 -96 84 -48 -57 89 -81 -1 78 -92 54 45 -84 96 -1 -60 105 -56 -25 88 -98 15 47 -111 58 3 -93 92 -37 -46 102 -69 10 86 -88 57 46 -91 84 -14 -73 93 -68 -35 81 -100 16 53 -103 70 16 -79 104 -27 -36 109 -68 8 80 -99 46 31 -103 74 -24 -79 91 -65 -29 91 -87 31 66 -90 78 23 -74 101 -31 -47 97 -83 -7 69 -108 37 27 -103 80 -18 -71 103 -52 -16 100 -79 37 68 -94 73 13 -86 90 -43 -59 88 -87 -11 70 -102 45 39 -91 90 -2 -58 111 -49 -19 96 -89 24 54 -106 57 2 -95 84 -44 -55 94 -77 3 84 -91 56 49 -85 93 -6 -63 102 -61 -31 84 -101 13 48 -110 60 8 -87 96 -31 -42 108 -66 11 87 -90 56 40 -95 80 -19 -78 91 -71 -35 82 -98 21 58 -95 73 21 -74 104 -24 -38 106 -73 2 76 -103 41 27 -105 73 -21 -76 97 -61 -23 96 -84 33 68 -89 79 20 -80 98 -39 -51 92 -86 -11 66 -109 39 30 -97 86 -9 -65 109 -49 -16 102 -81 29 63 -100 66 6 -91 87 -49 -60 90 -85 -5 72 -96 53 45 -85 95 -2 -60 109 -52 -23 89 -96 19 51 -110 55 4 -94 89 -42 -47 103 -70 10 87 -87 58 44 -89 86 -12 -70 93 -67 -36 79 -101 17 52 -105 67 15 -78 104 -25 -39 109 -66 8 81 -95 48 33 -103 75 -24 -80 89 -68 -31 88 -89 29 65 -92 80 23 -75 104 -32 -45 98 -80 -6 69 -108 37 26 -104 78 -17 -68 102 -52 -16 99 -79 36 67 -91 72 14 -87 90 -45 -59 89 -88 -8 68 -103 46 39 -92 91 -3 -58 112 -47 -16 98 -89 24 54 -106 60 2 -95 85 -46 -54 93 -79 5 84 -91 61 49 -84 92 -4 -64 102 -62 -31 82 -100 13 48 -111 60 8 -87 97 -32 -41 108 -66 13 86 -90 54 39 -97 80 -20 -79 88 -69 -35 83 -97 21 59 -96 75 23 -74 105 -27 -39 104 -73 -1 75 -105 40 26 -107 74 -22 -74 97 -60 -24 96 -80 34 70 -91 77 21 -80 97 -39 -54 91 -86 -12 68 -108 41 30 -98 85 -9 -61 108 -48 -15 102 -82 29 61 -101 65 6 -93 84 -46 -57 89 -83 -2 77 -95 53 46 -84 93 -2 -58 107 -54 -24 87 -96 17 49 -110 57 3 -92 90 -36 -45 104 -70 12 89 -89 56 44 -90 87 -13 -74 93 -68 -36 80 -100 16 50 -102 69 18 -77 107 -26 -35 110 -68 6 81 -98 47 30 -105 73 -24 -77 91 -67 -29 92 -87 31 67 -88 80 23 -74 104 -31 -49 97 -83 -10 65 -110 38 28 -102 80 -14 -66 106 -52 -14 102 -83 36 68 -96 70 11 -88 88 -45 -60 88 -88 -8 72 -101 50 41 -89 94 -2 -58 109 -51 -17 95 -91 19 52 -108 58 3 -95 87 -43 -53 99 -75 9 86 -87 60 47 -86 91 -8 -69 96 -65 -33 79 -101 16 49 -107 63 11 -81 103 -28 -39 110 -67 10 85 -94 49 34 -100 75 -23 -77 89 -68 -32 87 -92 25 64 -92 79 22 -74 106 -28 -43 101 -79 -6 69 -106 37 25 -104 73 -21 -71 101 -55 -17 101 -80 35 70 -91 75 15 -86 92 -44 -56 88 -88 -9 69 -106 46 36 -94 91 -3 -58 111 -47 -16 96 -87 25 57 -106 59 2 -95 83 -48 -57 95 -77 3 83 -91 59 48 -83 95 -7 -63 101 -61 -32 83 -100 15 48 -109 60 7 -85 95 -33 -41 108 -66 12 87 -91 55 40 -96 79 -20 -78 90 -69 -35 81 -95 22 60 -95 77 22 -73 107 -27 -38 104 -75 1 73 -103 40 26 -105 74 -21 -75 96 -58 -22 97 -81 35 71 -87 79 19 -80 96 -39 -55 89 -87 -11 67 -107 42 33 -96 86 -5 -59 109 -47 -16 99 -85 29 61 -102 63 5 -94 82 -49 -58 91 -81 0 78 -93 56 46 -83 97 -4 -61 107 -57 -26 85 -98 14 48 -111 60 3 -91 93 -35 -45 106 -69 10 89 -87 55 43 -93 83 -16 -77 91 -71 -36 81 -100 18 55 -99 73 19 -75 105 -27 -37 108 -71 5 76 -102 41 27 -106 73 -23 -80 92 -63 -25 93 -83 33 71 -88 78 23 -76 100 -37 -51 91 -86 -9 64 -108 39 30 -100 81 -10 -63 110 -48 -15 103 -81 30 62 -98 64 6 -94 86 -48 -61 89 -84 -5 76 -95 53 45 -85 97 -3 -59 107 -54 -23 88 -97 16 50 -111 57 1 -92 88 -37 -46 103 -69 9 88 -86 58 45 -91 86 -14 -74 91 -68 -34 77 -100 16 53 -102 71 17 -77 103 -26 -36 107 -71 6 81 -98 43 28 -104 72 -24 -79 91 -65 -26 92 -87 34 68 -89 80 23 -78 102 -34 -49 94 -84 -11 67 -111 36 28 -102 78 -11 -65 107 -49 -15 101 -82 33 65 -97 68 10 -91 87 -46 -58 86 -87 -6 73 -98 52 44 -86 93 -1 -58 107 -51 -20 90 -95 18 49 -111 58 4 -94 88 -42 -49 101 -72 8 87 -86 57 46 -87 89 -12 -71 93 -68 -36 81 -103 15 52 -103 69 15 -79 104 -26 -35 109 -67 8 81 -97 47 33 -103 73 -26 -77 92 -64 -29 89 -89 33 68 -88 80 23 -74 102 -32 -46 95 -83 -10 68 -111 36 27 -102 79 -14 -67 106 -51 -15 102 -80 34 65 -97 69 11 -91 85 -48 -59 86 -88 -6 74 -100 50 43 -87 95 -1 -56 110 -50 -21 90 -95 18 50 -109 56 2 -95 88 -41 -49 99 -72 7 86 -86 59 48 -89 88 -11 -71 95 -67 -35 78 -102 17 52 -105 68 15 -80 103 -25 -36 109 -67 9 83 -96 46 32 -102 73 -25 -81 88 -67 -31 89 -89 31 68 -90 80 24 -75 102 -33 -49 95 -82 -10 68 -110 36 25 -103 79 -14 -67 106 -49 -15 101 -80 35 68 -95 70 10 -90 87 -47 -58 87 -88 -8 71 -100 50 42 -87 94 0 -58 111 -51 -21 92 -93 19 50 -109 58 1 -94 87 -44 -50 100 -71 7 90 -87 60 46 -87 90 -11 -70 96 -67 -35 79 -103 16 52 -104 69 15 -79 104 -27 -36 110 -67 8 83 -96 46 31 -102 72 -23 -79 89 -66 -30 88 -91 30 66 -89 81 22 -76 104 -31 -46 94 -82 -8 68 -109 34 29 -104 80 -15 -67 103 -50 -15 102 -80 34 66 -96 69 10 -91 87 -48 -58 87 -87 -9 72 -98 49 44 -88 94 -2 -56 111 -49 -19 92 -94 19 49 -110 57 3 -95 85 -43 -49 102 -73 8 87 -88 59 46 -85 88 -12 -70 94 -67 -36 81 -103 14 51 -104 69 16 -79 103 -26 -38 111 -66 7 83 -98 45 31 -105 73 -25 -80 91 -67 -28 91 -88 31 68 -90 80 25 -76 101 -32 -49 95 -83 -10 66 -110 36 27 -103 81 -12 -66 104 -51 -15 101 -81 34 66 -95 69 11 -91 86 -47 -59 88 -86 -7 74 -98 53 43 -87 95 -3 -57 109 -52 -23 91 -96 20 49 -111 57 2 -96 88 -40 -49 101 -71 10 89 -85 58 46 -88 88 -16 -73 92 -69 -36 78 -101 18 52 -104 69 17 -78 104 -26 -37 112 -67 6 80 -99 44 30 -105 72 -24 -80 90 -66 -27 90 -86 32 68 -89 79 23 -75 99 -32 -50 93 -85 -9 66 -109 38 29 -102 83 -13 -64 108 -50 -14 101 -81 32 64 -98 67 7 -94 83 -49 -60 87 -86 -6 74 -97 54 44 -84 94 -2 -58 109 -54 -25 87 -96 18 48 -113 57 3 -92 90 -37 -47 105 -69 9 88 -87 58 43 -90 85 -16 -74 91 -69 -37 79 -101 19 53 -100 72 18 -75 103 -24 -37 107 -69 4 77 -100 41 29 -107 71 -25 -78 92 -63 -25 95 -85 33 70 -89 79 21 -81 99 -37 -51 90 -87 -11 66 -109 40 31 -99 85 -10 -62 110 -46 -13 102 -82 32 60 -100 62 5 -94 85 -48 -59 90 -84 -1 77 -92 55 47 -84 96 -2 -62 104 -57 -27 85 -98 14 46 -111 58 4 -90 91 -32 -42 106 -68 13 89 -89 57 41 -93 81 -18 -78 88 -71 -35 80 -98 21 61 -96 73 22 -74 107 -26 -39 106 -73 2 76 -103 40 25 -106 74 -22 -76 94 -58 -23 96 -81 36 72 -89 77 18 -81 96 -41 -56 90 -87 -12 67 -107 42 34 -96 90 -7 -60 111 -46 -13 101 -84 28 59 -103 61 2 -96 83 -48 -57 92 -80 -1 81 -90 58 49 -82 94 -6 -64 101 -61 -30 83 -100 13 46 -111 58 7 -86 98 -30 -39 109 -65 11 87 -92 53 39 -97 78 -22 -79 88 -70 -32 83 -94 26 62 -94 78 24 -72 107 -28 -42 102 -79 -1 71 -107 37 25 -106 76 -20 -72 100 -53 -18 101 -81 38 70 -92 76 15 -86 90 -44 -57 87 -89 -10 69 -104 46 36 -90 93 -1 -57 110 -48 -16 96 -89 25 55 -106 58 1 -95 85 -44 -53 95 -75 6 85 -87 60 47 -83 93 -8 -66 97 -63 -33 80 -102 15 50 -107 64 12 -82 101 -26 -36 109 -65 11 84 -96 50 33 -101 73 -24 -81 89 -67 -32 87 -91 29 66 -91 80 24 -74 105 -32 -47 98 -80 -8 68 -111 36 26 -104 78 -15 -68 106 -51 -14 102 -77 35 66 -97 68 10 -90 86 -47 -59 87 -86 -8 74 -99 50 42 -87 95 -1 -56 109 -51 -20 90 -95 20 50 -112 58 2 -94 88 -39 -46 102 -70 10 90 -87 60 47 -89 87 -14 -73 95 -67 -38 76 -103 15 53 -102 70 18 -73 105 -25 -37 107 -68 7 80 -100 43 28 -106 71 -25 -78 94 -64 -25 94 -84 32 69 -88 78 22 -75 99 -37 -52 92 -88 -11 67 -108 39 30 -97 84 -10 -63 108 -50 -14 102 -81 31 61 -100 63 6 -95 83 -50 -59 90 -83 -2 79 -93 55 47 -81 97 -2 -60 104 -56 -27 85 -100 16 45 -113 57 4 -90 93 -35 -43 105 -66 12 89 -89 55 40 -94 81 -19 -79 88 -70 -36 82 -97 23 61 -97 74 20 -71 106 -28 -39 104 -74 0 72 -107 38 25 -108 73 -22 -74 97 -57 -20 98 -79 37 72 -89 77 18 -85 94 -43 -56 87 -88 -11 68 -106 43 36 -93 91 -3 -56 112 -48 -14 98 -88 24 56 -105 59 0 -95 83 -46 -55 95 -76 5 86 -87 59 49 -84 93 -7 -67 99 -64 -33 81 -103 14 48 -106 64 10 -81 99 -27 -39 111 -65 10 86 -92 49 33 -102 75 -23 -79 87 -67 -32 86 -89 28 66 -89 78 25 -75 104 -29 -44 98 -82 -7 66 -112 36 26 -103 78 -14 -67 106 -51 -13 101 -77 36 68 -95 72 10 -91 86 -48 -58 87 -90 -6 73 -100 51 43 -86 96 0 -55 110 -52 -22 90 -94 17 51 -111 56 1 -94 90 -38 -46 104 -70 11 87 -86 59 44 -87 87 -14 -73 92 -71 -37 80 -101 18 55 -101 72 19 -74 106 -25 -35 107 -70 3 76 -103 43 28 -106 71 -24 -78 95 -62 -25 96 -84 34 67 -88 80 21 -79 99 -39 -53 90 -89 -11 65 -107 41 32 -97 89 -7 -61 111 -47 -15 99 -84 29 59 -103 60 2 -95 85 -47 -58 92 -81 -1 82 -89 58 49 -84 98 -4 -64 102 -60 -31 81 -98 12 45 -111 59 9 -87 99 -29 -38 109 -65 12 88 -90 52 34 -98 77 -21 -80 88 -70 -34 82 -94 26 63 -93 77 23 -72 104 -28 -42 99 -80 -4 68 -111 36 27 -106 76 -16 -70 103 -51 -15 102 -79 36 69 -93 72 13 -87 88 -48 -59 87 -88 -9 71 -103 48 42 -89 94 0 -56 109 -49 -18 92 -93 18 51 -111 57 0 -94 87 -41 -49 102 -70 10 89 -87 61 46 -90 89 -14 -72 93 -67 -37 78 -101 14 51 -103 71 16 -77 106 -24 -36 106 -68 5 79 -99 43 27 -106 73 -25 -79 91 -64 -26 93 -85 34 70 -88 79 22 -76 99 -37 -53 91 -87 -11 65 -110 40 29 -98 85 -8 -60 110 -47 -13 101 -81 32 60 -100 63 3 -96 83 -48 -60 91 -81 -2 81 -92 59 48 -84 97 -3 -60 103 -58 -29 83 -100 14 48 -111 59 5 -86 97 -31 -39 112 -64 11 88 -89 54 37 -97 78 -22 -81 87 -72 -36 84 -95 22 62 -91 78 23 -73 106 -29 -43 100 -80 -5 69 -108 35 25 -108 77 -18 -71 103 -52 -14 101 -79 37 70 -92 73 13 -87 89 -45 -60 87 -89 -9 69 -101 49 40 -86 92 -1 -55 110 -51 -19 93 -91 20 50 -110 57 1 -96 87 -42 -51 102 -70 10 89 -87 59 47 -88 88 -12 -73 92 -68 -37 79 -100 15 53 -102 71 18 -77 106 -25 -35 110 -67 4 79 -102 43 29 -105 72 -24 -79 93 -62 -26 94 -84 35 70 -86 80 20 -78 97 -37 -51 90 -89 -11 64 -108 40 30 -96 87 -7 -59 110 -48 -13 100 -83 28 60 -103 61 2 -96 82 -48 -56 92 -81 2 81 -90 59 49 -83 96 -3 -64 101 -60 -30 83 -102 12 49 -111 61 8 -83 97 -30 -39 110 -64 12 87 -90 51 36 -101 78 -22 -80 87 -69 -33 85 -93 28 65 -90 79 25 -71 107 -29 -45 100 -80 -8 68 -109 37 24 -106 78 -15 -67 104 -51 -15 100 -79 35 67 -93 72 8 -90 86 -49 -58 84 -87 -8 73 -99 52 43 -84 96 -2 -57 108 -52 -21 90 -96 16 48 -112 55 3 -93 87 -38 -46 102 -69 10 90 -87 59 46 -90 84 -16 -76 90 -69 -38 80 -100 18 57 -100 71 21 -74 106 -24 -37 108 -69 2 76 -103 39 26 -109 75 -24 -78 97 -58 -20 97 -81 36 71 -89 79 20 -80 94 -42 -56 87 -89 -14 66 -108 42 36 -92 88 -5 -58 113 -47 -14 97 -86 25 55 -108 60 1 -97 83 -46 -55 95 -77 6 83 -87 59 48 -85 93 -8 -68 96 -65 -35 79 -103 13 48 -106 66 12 -81 102 -26 -37 111 -64 9 86 -97 46 31 -105 73 -26 -81 89 -67 -31 89 -89 31 68 -89 82 25 -75 100 -32 -48 93 -84 -11 66 -111 35 26 -102 85 -10 -62 109 -49 -12 103 -79 32 65 -98 64 8 -94 83 -49 -61 88 -84 -3 77 -93 57 46 -81 98 -1 -58 106 -55 -26 83 -100 13 45 -112 58 5 -87 96 -34 -41 109 -66 12 88 -88 55 41 -96 82 -22 -81 88 -71 -35 83 -94 25 61 -95 78 23 -71 108 -25 -41 103 -76 -7 67 -108 35 27 -104 75 -19 -72 100 -53 -16 101 -80 37 70 -91 73 14 -87 89 -46 -61 86 -90 -10 70 -101 49 40 -87 95 0 -59 111 -53 -19 92 -94 19 49 -112 56 1 -95 88 -43 -49 101 -70 11 89 -85 60 46 -88 86 -15 -74 90 -69 -37 80 -101 16 53 -101 71 18 -74 106 -24 -38 108 -69 3 76 -104 41 28 -107 73 -24 -79 95 -59 -22 96 -78 36 71 -88 80 19 -81 94 -43 -57 87 -89 -13 66 -108 41 34 -95 90 -3 -57 113 -46 -15 98 -86 26 55 -107 58 2 -97 84 -47 -56 92 -75 6 86 -87 60 50 -85 93 -7 -68 99 -67 -35 79 -103 14 48 -107 64 12 -80 103 -26 -38 110 -64 8 83 -96 46 32 -103 73 -24 -80 88 -67 -30 91 -85 33 70 -89 81 25 -76 102 -36 -48 92 -86 -11 65 -111 39 28 -101 83 -12 -62 109 -48 -13 103 -79 32 62 -101 64 3 -96 84 -49 -58 88 -81 -1 79 -94 56 48 -82 97 -2 -60 103 -57 -27 81 -101 12 47 -111 59 5 -88 96 -31 -39 109 -64 13 89 -90 53 38 -97 78 -22 -80 89 -69 -34 84 -92 28 63 -91 77 26 -73 106 -29 -42 98 -81 -7 68 -110 38 22 -106 77 -15 -68 104 -51 -13 101 -78 35 67 -94 72 10 -91 86 -46 -60 87 -87 -8 73 -97 50 45 -86 97 1 -57 110 -53 -23 88 -97 16 49 -113 55 2 -93 89 -38 -42 106 -67 14 89 -86 56 41 -91 83 -18 -77 88 -69 -38 80 -98 20 59 -98 76 24 -72 106 -26 -38 105 -75 -2 73 -106 37 26 -108 74 -19 -74 99 -55 -18 100 -78 36 70 -88 75 15 -83 91 -45 -59 87 -89 -13 68 -102 47 41 -89 94 -1 -56 113 -48 -17 93 -92 19 51 -112 56 0 -95 87 -44 -50 101 -71 10 90 -86 61 47 -88 87 -11 -72 93 -72 -35 79 -102 15 53 -102 70 19 -75 107 -26 -36 108 -70 5 76 -102 39 26 -107 72 -25 -77 93 -60 -24 96 -82 35 72 -88 80 20 -81 94 -41 -55 88 -89 -11 65 -110 42 34 -94 90 -3 -56 111 -46 -13 97 -85 24 56 -107 59 -1 -97 83 -47 -55 96 -76 4 86 -88 61 49 -83 94 -7 -68 97 -66 -36 78 -104 16 49 -107 65 13 -78 104 -28 -36 112 -67 9 82 -98 45 29 -106 72 -26 -81 90 -66 -26 90 -85 32 68 -86 82 24 -78 102 -36 -51 91 -87 -12 63 -111 39 30 -97 85 -8 -61 110 -47 -14 101 -83 29 59 -104 61 4 -98 82 -50 -58 91 -80 3 82 -90 60 50 -82 95 -4 -65 100 -61 -33 80 -102 11 46 -111 62 11 -81 101 -30 -36 110 -65 9 87 -92 48 34 -102 74 -24 -81 88 -69 -32 87 -89 31 65 -89 79 26 -74 103 -30 -47 94 -84 -10 65 -112 37 28 -101 82 -11 -63 109 -47 -12 103 -80 31 64 -99 66 5 -94 83 -50 -62 89 -82 -4 80 -93 57 49 -83 95 -2 -58 105 -61 -30 83 -100 12 46 -111 58 6 -89 97 -30 -40 111 -65 14 88 -92 54 36 -97 77 -21 -81 87 -71 -35 84 -93 28 64 -90 80 25 -72 106 -28 -45 98 -81 -9 68 -110 35 25 -104 79 -16 -66 105 -49 -13 103 -78 36 67 -95 69 10 -92 87 -48 -61 87 -84 -6 76 -97 54 45 -84 98 0 -58 110 -55 -26 88 -99 13 45 -112 57 3 -91 93 -35 -40 106 -63 14 88 -87 56 43 -95 80 -19 -80 86 -72 -37 83 -97 23 62 -95 78 26 -71 108 -26 -40 101 -80 -4 69 -110 36 24 -106 75 -17 -68 103 -53 -15 104 -79 36 68 -95 72 10 -91 84 -48 -62 85 -89 -7 73 -98 52 44 -87 98 -1 -57 110 -53 -23 88 -95 18 47 -113 56 2 -91 91 -37 -45 108 -67 12 89 -88 58 41 -94 82 -19 -77 88 -73 -37 80 -98 17 58 -96 77 23 -73 105 -25 -38 104 -75 -2 72 -107 35 23 -108 74 -18 -74 100 -53 -16 102 -80 36 71 -91 72 13 -87 86 -46 -61 85 -90 -10 71 -103 48 43 -87 96 -1 -57 113 -50 -19 90 -93 19 49 -110 57 1 -96 88 -40 -48 104 -68 12 89 -85 59 46 -91 85 -18 -75 89 -70 -38 77 -100 19 54 -99 73 23 -71 108 -24 -37 107 -72 -2 72 -107 38 24 -107 74 -22 -75 98 -56 -17 101 -78 35 69 -91 75 16 -85 93 -46 -60 85 -93 -11 69 -103 48 40 -87 95 -1 -56 109 -49 -18 95 -92 19 49 -111 53 -1 -95 88 -41 -48 101 -71 9 89 -85 60 46 -89 86 -15 -75 89 -72 -37 78 -100 18 55 -101 73 22 -73 109 -23 -37 107 -72 1 74 -106 38 27 -108 74 -22 -76 99 -57 -20 99 -79 41 72 -87 78 18 -84 92 -45 -59 85 -89 -13 67 -104 45 40 -91 93 -1 -56 112 -47 -17 95 -89 20 50 -110 55 1 -97 86 -43 -49 102 -71 11 89 -86 63 46 -88 86 -13 -74 90 -71 -40 78 -101 16 53 -101 72 20 -76 107 -26 -38 107 -71 2 74 -105 40 26 -107 73 -25 -75 96 -59 -20 98 -79 39 73 -88 77 18 -84 93 -44 -58 86 -89 -11 66 -105 45 38 -91 93 -1 -56 113 -49 -17 97 -90 22 52 -110 57 -2 -96 84 -41 -52 101 -71 10 87 -85 59 48 -89 90 -15 -73 92 -68 -37 77 -102 15 54 -101 71 21 -75 107 -24 -34 108 -68 2 75 -103 41 26 -107 72 -22 -77 95 -59 -22 98 -80 38 71 -86 78 19 -82 94 -41 -57 86 -91 -12 67 -107 45 38 -91 93 -1 -57 113 -47 -18 96 -91 21 53 -111 57 0 -96 85 -43 -51 99 -72 11 89 -85 61 48 -87 89 -13 -76 91 -69 -37 78 -103 15 53 -101 73 19 -73 107 -24 -36 108 -70 4 78 -105 39 24 -107 71 -23 -77 97 -59 -22 99 -79 37 70 -87 79 17 -82 93 -42 -57 86 -92 -13 66 -106 45 38 -90 95 -3 -56 113 -48 -16 96 -88 20 54 -111 56 0 -97 85 -43 -51 99 -71 9 90 -84 60 47 -88 86 -14 -75 92 -71 -38 77 -102 14 55 -102 71 20 -74 108 -24 -38 109 -69 2 76 -105 39 26 -107 71 -21 -76 98 -59 -19 98 -80 37 73 -88 78 18 -83 92 -42 -59 85 -90 -10 68 -104 46 39 -89 94 0 -56 113 -49 -19 96 -92 21 49 -111 57 0 -96 85 -41 -50 101 -69 10 90 -85 60 47 -91 89 -12 -73 93 -68 -38 76 -102 17 57 -100 73 20 -74 108 -24 -37 105 -71 3 76 -106 38 25 -110 72 -24 -76 97 -58 -18 100 -78 38 72 -88 77 16 -84 90 -45 -59 86 -89 -11 67 -102 47 40 -90 94 0 -54 113 -49 -17 93 -94 20 49 -112 54 -2 -94 86 -42 -48 103 -70 9 90 -86 60 45 -89 86 -16 -75 91 -72 -39 76 -101 18 59 -99 73 24 -71 109 -26 -36 105 -73 0 74 -107 38 22 -109 70 -20 -74 100 -57 -18 101 -78 39 72 -91 76 14 -86 89 -48 -59 84 -90 -10 68 -102 50 43 -87 95 1 -56 113 -51 -19 91 -94 18 48 -114 57 -1 -95 89 -39 -46 103 -67 12 89 -87 57 43 -93 84 -18 -80 88 -73 -38 78 -98 20 58 -94 75 24 -72 108 -25 -41 104 -75 -2 71 -107 36 24 -108 74 -19 -72 101 -54 -16 102 -78 37 70 -93 72 12 -88 87 -48 -62 86 -90 -10 73 -101 51 45 -86 97 -1 -56 110 -52 -22 88 -97 15 47 -114 54 0 -91 94 -37 -43 106 -66 10 91 -88 57 42 -94 82 -20 -81 89 -73 -36 80 -96 23 61 -92 78 25 -70 110 -26 -40 101 -79 -5 69 -108 35 25 -107 76 -16 -69 104 -51 -12 103 -79 38 67 -93 71 10 -93 83 -49 -62 86 -88 -6 73 -97 53 44 -83 97 3 -56 107 -53 -26 85 -98 14 47 -113 56 4 -90 93 -34 -41 111 -64 13 91 -89 55 40 -96 78 -22 -82 85 -70 -37 83 -93 25 66 -91 80 25 -71 107 -29 -41 99 -80 -7 66 -111 34 25 -105 78 -15 -64 107 -47 -13 103 -76 34 66 -98 68 7 -95 83 -50 -59 86 -86 -4 79 -94 57 47 -83 96 -3 -58 103 -59 -30 84 -102 12 45 -113 59 6 -85 99 -28 -38 111 -65 13 87 -90 52 36 -103 74 -26 -81 86 -71 -34 87 -90 28 68 -88 82 26 -71 103 -32 -50 94 -83 -11 64 -113 36 27 -101 82 -9 -63 111 -45 -11 102 -81 32 62 -102 63 4 -96 82 -51 -59 91 -79 -1 80 -89 59 50 -81 96 -3 -63 101 -62 -32 78 -102 11 47 -109 62 11 -82 102 -25 -35 112 -64 10 84 -95 49 30 -104 71 -26 -81 91 -68 -28 91 -86 33 71 -88 82 24 -75 100 -35 -53 91 -89 -14 62 -111 39 30 -97 88 -7 -59 113 -44 -13 103 -82 29 59 -106 60 0 -97 84 -50 -56 94 -76 6 87 -86 62 52 -83 95 -6 -66 96 -68 -35 78 -105 11 47 -107 66 16 -80 107 -23 -35 110 -67 7 80 -100 42 28 -105 71 -25 -80 92 -62 -24 97 -83 37 71 -87 81 22 -80 96 -40 -56 87 -90 -12 65 -108 42 36 -90 93 -2 -56 114 -45 -14 99 -89 24 54 -109 55 -1 -97 86 -44 -51 99 -71 7 89 -84 62 47 -88 90 -13 -74 91 -70 -39 78 -102 15 54 -102 74 20 -75 108 -25 -35 108 -71 0 74 -105 39 25 -109 71 -23 -77 97 -58 -19 102 -78 39 71 -89 77 17 -85 89 -47 -58 85 -91 -12 69 -103 47 42 -87 96 -2 -53 109 -47 -19 91 -94 17 47 -113 54 0 -96 88 -39 -45 105 -67 12 90 -86 58 44 -93 82 -17 -77 88 -72 -37 78 -97 21 60 -94 75 24 -72 108 -25 -39 104 -77 -4 70 -110 35 23 -109 75 -18 -71 104 -51 -12 104 -77 38 69 -94 72 9 -92 86 -49 -61 85 -90 -7 73 -97 53 46 -84 97 1 -58 107 -55 -26 87 -97 12 45 -112 57 5 -90 96 -32 -40 107 -66 15 89 -90 51 37 -99 77 -24 -82 87 -70 -36 85 -93 27 66 -91 80 26 -72 106 -30 -44 97 -83 -7 65 -112 34 26 -102 80 -12 -63 109 -46 -11 104 -78 34 63 -98 65 5 -95 82 -52 -61 87 -82 0 79 -90 57 50 -82 98 -1 -62 103 -62 -31 79 -103 11 46 -108 61 8 -82 101 -26 -37 111 -64 11 84 -96 48 33 -105 72 -26 -83 87 -67 -29 91 -85 35 70 -86 83 24 -76 101 -35 -51 89 -89 -15 65 -110 40 30 -95 90 -4 -57 111 -46 -11 99 -84 26 56 -106 57 0 -99 82 -48 -54 96 -77 6 85 -86 60 47 -86 92 -9 -69 94 -66 -36 77 -103 13 51 -104 69 16 -76 105 -24 -33 110 -69 3 79 -102 40 24 -108 71 -24 -80 95 -60 -22 97 -79 39 73 -88 80 18 -82 95 -45 -59 86 -90 -14 67 -107 46 38 -87 94 -2 -54 113 -49 -17 92 -90 19 49 -115 55 -2 -96 85 -42 -46 102 -70 13 91 -84 62 45 -89 86 -18 -76 87 -70 -39 79 -98 21 57 -97 76 24 -70 108 -25 -38 105 -74 -3 67 -109 35 24 -108 74 -17 -71 101 -51 -15 104 -78 36 68 -91 73 10 -90 84 -49 -61 84 -87 -6 75 -96 54 45 -84 99 0 -57 105 -54 -26 84 -100 14 45 -112 57 4 -89 94 -32 -41 110 -63 14 91 -89 54 38 -98 78 -24 -81 85 -72 -36 84 -93 28 67 -88 81 26 -69 107 -31 -45 98 -82 -11 65 -112 35 26 -101 81 -11 -60 109 -46 -11 104 -79 31 63 -99 62 2 -98 81 -51 -61 89 -81 2 84 -88 60 51 -82 97 -3 -62 101 -62 -34 79 -105 12 46 -109 61 12 -81 104 -25 -34 112 -65 10 82 -97 45 29 -106 72 -26 -79 90 -65 -28 95 -83 34 72 -88 81 25 -78 97 -40 -53 88 -91 -13 65 -111 42 34 -92 91 -4 -56 114 -45 -14 98 -89 24 53 -110 56 -3 -97 83 -46 -52 100 -71 9 89 -83 63 51 -85 89 -13 -73 91 -70 -38 79 -102 15 56 -101 73 22 -71 108 -24 -36 107 -71 0 75 -107 35 24 -109 72 -21 -74 99 -55 -17 102 -76 38 72 -89 75 14 -85 87 -47 -61 82 -90 -12 70 -100 51 43 -85 97 1 -56 109 -53 -21 89 -98 16 46 -113 55 3 -93 93 -36 -43 108 -66 14 92 -86 56 41 -96 79 -22 -81 87 -72 -35 82 -94 24 64 -91 79 26 -70 105 -27 -42 100 -82 -8 66 -110 35 24 -104 79 -12 -64 108 -48 -10 104 -77 34 66 -101 66 6 -95 83 -51 -61 87 -84 -2 81 -90 58 50 -81 98 -2 -62 102 -62 -30 79 -105 10 46 -110 62 12 -82 104 -24 -34 112 -63 11 84 -97 47 31 -107 71 -26 -82 89 -67 -26 92 -85 36 71 -86 82 23 -77 98 -36 -55 89 -88 -13 63 -110 40 34 -94 91 -3 -55 113 -44 -14 99 -86 25 53 -108 56 0 -98 86 -46 -54 99 -75 9 92 -84 63 49 -86 90 -13 -74 90 -71 -38 75 -103 17 52 -99 73 21 -72 109 -25 -36 108 -72 -1 75 -106 37 22 -109 73 -22 -76 99 -55 -17 101 -76 39 72 -91 72 12 -88 87 -50 -61 84 -90 -10 73 -100 50 46 -85 98 1 -54 110 -51 -23 89 -97 13 43 -114 53 2 -90 92 -37 -40 111 -65 15 90 -85 55 39 -97 77 -21 -82 85 -71 -35 83 -92 26 67 -90 81 26 -71 105 -30 -43 97 -83 -11 65 -113 34 25 -103 83 -10 -59 109 -47 -12 104 -79 33 63 -101 63 5 -96 83 -51 -61 91 -79 -1 82 -90 59 51 -79 97 -4 -64 100 -63 -35 79 -106 11 48 -107 66 13 -81 103 -24 -36 112 -63 10 82 -99 44 28 -107 71 -26 -80 91 -63 -25 94 -81 36 74 -86 80 22 -80 96 -41 -57 87 -90 -13 64 -110 43 37 -90 93 -2 -56 115 -47 -17 96 -90 22 50 -111 54 -4 -95 87 -42 -49 103 -69 11 90 -85 59 44 -91 86 -16 -76 86 -72 -39 78 -100 19 57 -97 76 25 -70 110 -23 -39 105 -76 -5 68 -111 36 21 -109 75 -19 -69 103 -49 -15 104 -76 38 69 -95 69 9 -91 84 -50 -61 84 -87 -5 74 -95 56 47 -83 98 1 -59 106 -57 -28 84 -102 11 46 -111 58 6 -88 101 -30 -38 112 -64 13 88 -91 48 33 -103 73 -27 -83 86 -69 -32 89 -87 32 70 -86 83 26 -74 101 -35 -49 91 -87 -12 64 -110 38 28 -99 86 -6 -58 112 -45 -12 103 -84 26 56 -108 58 0 -98 83 -48 -56 95 -74 8 90 -83 63 51 -86 91 -9 -71 93 -69 -39 75 -104 14 53 -102 70 19 -73 107 -24 -34 108 -71 3 75 -105 37 24 -110 70 -24 -75 96 -58 -19 100 -78 40 73 -89 74 15 -86 88 -49 -61 84 -89 -9 69 -100 48 42 -86 96 0 -55 111 -51 -23 90 -96 14 44 -113 54 4 -92 93 -34 -42 109 -63 14 89 -89 55 40 -98 78 -23 -80 87 -72 -35 82 -93 27 65 -88 81 27 -69 106 -31 -45 96 -84 -10 65 -111 36 26 -103 81 -11 -62 112 -46 -12 103 -80 31 61 -103 62 2 -98 80 -50 -59 90 -80 1 84 -86 63 55 -80 95 -5 -66 96 -68 -35 76 -105 11 46 -106 66 15 -78 107 -24 -35 111 -68 5 78 -101 39 25 -109 71 -25 -78 91 -60 -23 96 -81 37 73 -86 78 19 -82 93 -44 -60 85 -91 -14 67 -106 47 42 -87 97 0 -55 115 -48 -20 94 -94 18 51 -114 55 1 -96 88 -41 -45 105 -66 15 90 -87 57 45 -93 80 -20 -78 85 -72 -36 79 -99 23 64 -91 82 26 -72 110 -25 -43 100 -81 -8 66 -112 32 23 -105 78 -13 -66 107 -47 -10 104 -78 33 66 -100 66 4 -96 79 -51 -62 89 -83 -2 80 -90 60 51 -81 97 -4 -62 99 -64 -33 79 -105 12 45 -110 62 13 -79 104 -27 -36 111 -63 11 82 -97 44 27 -107 72 -29 -80 92 -64 -24 95 -83 37 75 -84 83 21 -79 96 -42 -57 85 -90 -13 66 -107 44 37 -91 94 1 -56 114 -48 -16 96 -92 20 49 -113 54 -1 -97 87 -42 -46 103 -68 12 90 -85 60 45 -92 85 -20 -78 86 -73 -40 81 -99 21 61 -95 78 24 -71 110 -25 -40 102 -79 -7 66 -114 35 23 -106 77 -16 -67 107 -46 -14 105 -77 37 65 -99 65 4 -95 82 -50 -61 87 -84 -2 80 -88 59 51 -80 98 -1 -62 102 -63 -32 82 -102 8 46 -111 63 11 -82 102 -28 -36 112 -64 10 86 -97 43 30 -108 72 -26 -81 88 -64 -27 94 -83 37 73 -86 82 21 -79 96 -41 -55 87 -90 -15 67 -107 42 36 -90 93 0 -56 116 -46 -15 97 -90 20 50 -115 52 -2 -97 84 -43 -49 102 -68 12 91 -85 62 45 -92 85 -20 -80 89 -74 -37 79 -99 21 61 -94 79 27 -71 110 -24 -40 102 -80 -6 69 -111 34 22 -106 78 -16 -66 108 -50 -12 104 -75 36 66 -95 68 7 -96 83 -53 -62 87 -85 -3 80 -93 59 51 -81 98 -1 -62 102 -63 -33 79 -103 11 43 -112 63 11 -80 103 -25 -35 113 -64 10 83 -96 46 29 -108 68 -27 -83 89 -63 -27 94 -83 37 71 -85 81 23 -80 95 -41 -58 85 -91 -15 64 -108 42 36 -91 96 1 -53 114 -46 -17 94 -92 18 48 -112 52 -1 -97 87 -41 -48 104 -66 13 91 -84 61 46 -90 83 -20 -79 85 -72 -39 79 -97 22 60 -93 78 27 -73 110 -25 -40 101 -78 -6 67 -113 35 23 -106 77 -13 -65 109 -46 -10 104 -77 36 64 -99 64 4 -97 80 -50 -63 88 -83 -3 82 -89 59 51 -80 99 -3 -64 100 -63 -35 78 -105 12 45 -109 62 12 -80 106 -24 -34 114 -67 9 79 -100 43 25 -109 70 -27 -79 92 -62 -24 95 -80 37 72 -86 83 21 -83 95 -42 -59 83 -92 -16 65 -107 45 39 -88 95 0 -53 114 -48 -19 94 -94 16 46 -115 53 0 -96 87 -38 -46 107 -67 14 89 -87 59 42 -95 79 -21 -80 85 -72 -39 80 -96 24 65 -91 81 26 -71 108 -28 -44 98 -83 -9 64 -114 34 25 -105 81 -11 -63 111 -45 -9 103 -78 34 63 -101 61 0 -98 82 -49 -61 91 -81 1 84 -87 62 52 -81 94 -5 -68 95 -67 -35 78 -104 13 49 -106 66 15 -76 106 -23 -32 111 -68 5 80 -102 41 25 -109 71 -26 -78 96 -59 -20 99 -78 41 74 -89 76 17 -86 89 -47 -61 80 -91 -12 72 -102 50 44 -84 97 2 -56 112 -52 -21 88 -98 14 46 -116 56 2 -91 92 -34 -41 110 -63 14 89 -88 54 40 -97 77 -24 -83 87 -71 -34 85 -91 28 69 -87 84 27 -71 105 -32 -48 94 -88 -12 60 -111 37 27 -98 86 -7 -57 113 -44 -10 102 -80 26 56 -108 58 -1 -100 82 -49 -55 96 -73 7 87 -85 62 50 -83 91 -13 -71 93 -70 -39 76 -105 17 54 -101 73 22 -74 110 -22 -35 109 -73 2 73 -108 36 23 -110 73 -23 -73 99 -53 -14 105 -77 39 70 -89 73 11 -92 85 -50 -64 87 -90 -9 74 -96 56 49 -81 99 2 -57 105 -56 -27 83 -101 12 43 -115 57 5 -85 98 -29 -38 112 -64 12 86 -93 51 32 -105 72 -28 -83 87 -68 -29 91 -84 35 71 -86 83 26 -75 99 -39 -54 87 -90 -15 63 -108 41 35 -93 92 -2 -53 116 -44 -14 99 -90 21 52 -113 52 -1 -98 84 -42 -50 103 -69 15 92 -85 60 48 -88 86 -17 -75 86 -74 -39 77 -98 21 59 -94 78 25 -71 109 -26 -39 103 -80 -7 65 -112 35 22 -105 77 -16 -67 106 -46 -12 104 -76 34 64 -99 65 2 -98 80 -52 -64 88 -82 -2 81 -90 61 52 -82 98 -3 -66 99 -63 -35 77 -106 10 47 -108 66 14 -77 106 -22 -34 112 -64 7 79 -100 43 25 -108 70 -25 -80 93 -60 -22 99 -78 39 73 -87 80 18 -85 91 -46 -62 85 -93 -14 67 -102 48 41 -86 97 3 -55 113 -50 -22 90 -98 14 45 -113 55 -1 -93 92 -33 -41 109 -64 15 91 -88 57 40 -99 77 -25 -81 86 -73 -34 84 -90 29 67 -88 83 28 -70 105 -33 -47 94 -87 -15 64 -113 36 28 -98 85 -8 -59 114 -46 -11 103 -80 28 55 -106 57 -1 -101 81 -49 -57 96 -73 6 89 -82 63 51 -83 91 -11 -74 91 -72 -41 74 -103 17 53 -101 74 21 -72 111 -21 -34 106 -73 -1 70 -109 35 22 -110 73 -21 -70 102 -51 -14 103 -76 38 69 -94 69 7 -93 81 -50 -63 87 -87 -6 78 -94 59 49 -81 99 1 -58 105 -59 -33 82 -103 9 45 -111 60 9 -82 102 -26 -35 112 -63 13 84 -95 46 30 -107 70 -28 -81 90 -66 -26 95 -84 35 73 -86 83 23 -79 95 -41 -57 86 -90 -15 65 -107 44 37 -89 94 1 -54 115 -47 -17 94 -92 17 48 -113 54 -3 -97 89 -38 -45 108 -66 15 92 -86 59 42 -95 80 -24 -82 85 -73 -37 83 -96 26 63 -90 83 26 -69 107 -29 -44 96 -83 -12 64 -114 35 26 -100 83 -9 -60 113 -47 -10 104 -84 32 61 -104 60 0 -100 81 -50 -58 93 -77 6 88 -84 63 51 -82 94 -8 -72 93 -70 -39 74 -104 13 50 -101 71 22 -73 110 -22 -35 109 -70 2 71 -107 36 22 -110 71 -21 -72 100 -53 -15 105 -75 40 71 -91 73 10 -91 84 -49 -63 84 -88 -9 74 -96 57 49 -80 100 3 -57 108 -58 -31 81 -104 10 43 -111 59 8 -84 100 -26 -36 113 -62 12 85 -95 46 29 -107 70 -29 -82 89 -66 -27 92 -84 36 72 -85 85 23 -78 95 -41 -57 87 -90 -16 64 -109 42 37 -89 93 1 -52 116 -47 -16 95 -92 19 46 -114 53 0 -95 87 -38 -45 105 -66 14 92 -84 59 42 -94 80 -21 -82 84 -75 -39 82 -95 26 65 -89 83 28 -70 109 -29 -43 97 -84 -12 64 -113 34 25 -101 83 -9 -61 114 -43 -9 103 -80 31 58 -104 59 2 -99 80 -48 -57 95 -77 6 89 -87 63 49 -82 92 -9 -71 93 -70 -38 77 -104 16 53 -101 74 21 -71 110 -21 -34 109 -72 -1 71 -108 36 21 -110 71 -22 -73 102 -51 -14 104 -76 38 69 -93 70 11 -93 83 -52 -64 84 -88 -6 76 -93 57 49 -81 98 0 -60 104 -57 -32 80 -105 9 45 -111 61 8 -84 103 -21 -34 113 -64 11 84 -97 43 26 -108 70 -27 -83 89 -64 -23 95 -80 37 74 -85 79 20 -80 95 -44 -60 85 -92 -13 67 -105 47 41 -88 96 3 -54 113 -48 -19 91 -96 14 45 -116 52 -1 -94 90 -35 -41 109 -64 15 92 -87 55 40 -99 79 -25 -83 84 -71 -38 85 -93 29 68 -87 84 24 -71 103 -32 -49 94 -89 -14 61 -112 36 29 -99 87 -5 -57 116 -45 -11 103 -84 26 56 -109 56 -5 -100 81 -46 -54 97 -71 12 90 -83 60 49 -85 89 -14 -76 89 -73 -41 76 -103 18 57 -98 77 23 -70 110 -24 -40 105 -77 -6 68 -112 34 23 -107 74 -17 -67 106 -48 -12 107 -77 37 67 -98 65 4 -97 80 -53 -60 86 -84 -2 82 -90 61 51 -81 98 -2 -65 98 -64 -36 76 -107 11 48 -108 66 15 -78 106 -23 -33 111 -66 7 76 -102 38 26 -108 69 -26 -79 95 -60 -18 101 -78 41 72 -88 77 16 -87 88 -48 -62 85 -91 -11 71 -99 50 47 -82 100 3 -56 111 -55 -24 85 -101 12 44 -113 57 4 -88 97 -30 -37 111 -62 15 88 -92 49 33 -104 71 -27 -83 85 -71 -31 92 -84 36 73 -85 82 25 -76 98 -39 -56 85 -91 -16 64 -108 41 36 -90 93 2 -55 115 -44 -15 95 -90 17 48 -114 55 -3 -98 85 -40 -46 106 -66 12 93 -85 58 44 -94 82 -21 -80 84 -73 -38 80 -94 24 65 -89 82 27 -71 110 -27 -43 96 -85 -11 61 -113 34 24 -102 83 -8 -60 112 -45 -11 104 -80 30 57 -104 59 -1 -100 81 -50 -58 93 -76 8 89 -85 62 50 -83 90 -10 -76 90 -72 -40 77 -102 14 54 -100 75 22 -71 111 -22 -36 107 -75 -2 69 -110 35 22 -109 73 -20 -71 104 -48 -12 106 -75 40 68 -96 68 5 -95 81 -51 -64 87 -84 -5 81 -91 60 52 -79 98 -1 -62 100 -63 -35 78 -105 10 46 -109 64 11 -79 106 -22 -32 114 -65 8 79 -99 40 24 -109 72 -26 -79 94 -57 -20 99 -78 39 72 -87 79 15 -87 88 -47 -63 83 -93 -12 71 -100 52 46 -83 98 2 -56 109 -52 -25 87 -103 13 43 -116 56 4 -88 97 -31 -37 112 -63 16 88 -90 49 32 -103 73 -30 -85 85 -69 -30 89 -84 35 71 -85 82 26 -78 98 -38 -56 86 -90 -17 64 -110 43 35 -92 96 1 -54 115 -45 -15 96 -90 18 50 -115 51 -2 -97 88 -41 -47 105 -64 15 92 -85 57 44 -93 80 -22 -81 85 -73 -36 81 -94 27 67 -90 82 29 -68 106 -28 -46 95 -85 -14 62 -114 35 26 -99 84 -7 -59 113 -43 -10 103 -81 29 56 -106 55 -2 -99 81 -47 -55 96 -72 11 90 -84 62 49 -86 89 -15 -75 89 -71 -41 76 -101 18 57 -96 77 26 -69 111 -23 -37 104 -77 -4 68 -111 34 22 -108 74 -17 -64 108 -47 -10 106 -77 35 64 -98 65 5 -97 81 -52 -62 89 -83 1 83 -89 62 53 -79 97 -5 -66 96 -67 -36 75 -105 10 48 -105 68 18 -75 108 -23 -32 111 -69 5 74 -106 37 23 -111 70 -24 -76 97 -55 -16 104 -75 39 72 -92 71 12 -90 85 -53 -63 82 -89 -8 75 -95 57 49 -81 98 0 -57 106 -58 -28 79 -105 10 42 -112 59 8 -82 102 -27 -34 114 -62 12 85 -97 44 28 -109 71 -27 -80 91 -63 -23 97 -78 41 74 -84 81 21 -82 91 -44 -61 83 -92 -14 66 -104 48 43 -85 99 1 -54 112 -51 -22 88 -97 15 43 -114 54 2 -91 95 -34 -38 112 -60 17 90 -89 53 35 -103 73 -28 -84 85 -72 -33 88 -85 34 71 -86 85 28 -74 101 -36 -52 87 -92 -14 62 -110 40 35 -92 91 0 -52 116 -44 -13 97 -89 20 46 -114 54 -2 -97 86 -39 -45 105 -65 15 93 -83 60 44 -93 81 -21 -80 85 -75 -39 80 -95 25 66 -90 83 28 -69 106 -30 -46 97 -85 -13 61 -114 32 27 -100 84 -6 -57 114 -44 -11 102 -82 30 56 -108 56 -2 -98 83 -48 -55 99 -72 12 90 -83 64 49 -86 86 -15 -75 88 -75 -41 74 -104 18 56 -96 77 25 -67 110 -25 -38 103 -77 -7 66 -110 33 21 -105 76 -14 -64 108 -47 -10 107 -77 36 65 -101 62 3 -96 81 -52 -61 91 -79 3 85 -85 64 54 -80 95 -6 -70 95 -70 -39 76 -105 13 50 -103 70 20 -72 109 -22 -33 109 -70 1 73 -108 36 21 -110 70 -23 -73 101 -55 -13 106 -76 39 70 -93 71 8 -95 81 -51 -64 85 -87 -4 79 -92 59 52 -80 98 0 -60 101 -61 -34 77 -106 8 46 -110 63 13 -79 107 -22 -35 113 -64 9 79 -102 40 23 -111 69 -27 -79 93 -60 -20 99 -76 40 74 -86 77 17 -87 88 -48 -61 82 -91 -12 70 -101 56 47 -82 100 3 -55 111 -54 -26 83 -103 12 42 -114 57 5 -86 98 -28 -34 113 -63 11 86 -93 45 32 -106 69 -30 -85 88 -67 -28 96 -82 38 75 -85 83 22 -80 94 -44 -60 84 -93 -14 67 -107 46 39 -87 98 3 -53 113 -49 -20 89 -98 14 44 -114 52 -1 -93 92 -35 -41 110 -63 16 91 -88 54 36 -101 74 -26 -84 85 -72 -32 88 -88 34 71 -84 83 25 -75 102 -37 -54 88 -91 -13 62 -112 41 34 -93 93 -1 -54 116 -44 -14 97 -90 19 49 -114 52 -3 -98 86 -41 -47 106 -64 15 93 -84 60 44 -95 79 -24 -83 85 -72 -36 81 -94 27 65 -88 84 31 -71 109 -30 -47 94 -88 -14 61 -114 36 28 -100 87 -4 -57 114 -43 -10 102 -83 26 54 -110 55 -3 -100 83 -45 -53 102 -69 13 91 -82 62 49 -90 85 -18 -79 85 -74 -41 78 -100 21 59 -94 79 27 -69 111 -25 -41 99 -81 -9 64 -114 32 22 -106 81 -12 -64 111 -43 -9 104 -79 33 61 -104 59 1 -99 80 -49 -57 94 -76 6 88 -85 65 50 -84 92 -11 -73 91 -72 -41 73 -104 15 53 -99 75 25 -71 111 -23 -37 107 -76 -5 67 -113 33 23 -109 77 -15 -66 107 -47 -11 107 -75 36 64 -100 64 3 -98 80 -53 -62 90 -80 1 83 -84 62 53 -81 96 -6 -67 96 -71 -40 74 -107 12 48 -104 70 18 -73 110 -20 -32 109 -70 2 73 -109 34 19 -110 72 -21 -73 101 -50 -13 103 -74 40 70 -91 70 8 -94 81 -54 -64 85 -87 -4 80 -91 61 53 -79 98 -1 -61 100 -64 -33 77 -107 9 48 -108 66 16 -77 107 -23 -33 114 -67 6 79 -102 39 23 -111 67 -25 -78 96 -56 -14 104 -77 44 74 -88 76 15 -90 85 -51 -63 83 -89 -9 73 -96 57 50 -81 101 3 -57 105 -58 -31 78 -104 9 41 -113 60 9 -84 104 -24 -35 116 -63 10 83 -99 42 28 -109 68 -29 -82 91 -60 -21 99 -79 40 74 -86 79 19 -84 90 -48 -63 83 -90 -13 68 -100 51 46 -81 100 3 -53 110 -53 -25 85 -100 11 42 -114 57 6 -87 99 -27 -35 113 -61 14 87 -93 47 30 -106 70 -27 -83 88 -67 -26 95 -80 37 75 -85 82 23 -82 95 -43 -61 83 -93 -15 65 -103 46 41 -85 97 3 -54 113 -49 -19 89 -98 12 45 -116 55 -1 -93 94 -32 -37 112 -63 15 90 -89 52 34 -104 72 -27 -82 86 -70 -32 89 -86 35 72 -82 86 26 -76 97 -39 -56 87 -92 -17 62 -109 41 35 -89 96 2 -54 114 -44 -16 92 -93 17 45 -115 53 -2 -94 88 -38 -42 108 -63 16 91 -85 57 41 -98 76 -24 -85 83 -72 -34 83 -89 33 71 -85 86 28 -72 103 -36 -52 87 -89 -15 61 -112 39 34 -92 92 -2 -51 115 -46 -14 97 -90 20 47 -114 53 -3 -97 87 -41 -45 105 -65 16 91 -85 59 43 -96 77 -24 -83 83 -74 -40 82 -93 29 67 -85 85 27 -70 105 -31 -50 91 -88 -15 62 -115 35 30 -97 90 -2 -54 117 -43 -10 99 -85 24 51 -110 52 -4 -99 84 -44 -50 104 -66 15 94 -83 63 48 -92 82 -21 -81 85 -75 -40 80 -96 25 63 -89 81 30 -69 108 -28 -45 93 -86 -13 61 -117 35 28 -100 85 -8 -57 114 -42 -11 103 -83 27 56 -109 53 -2 -101 81 -47 -54 100 -71 11 93 -81 62 50 -89 86 -17 -78 85 -75 -39 76 -99 21 62 -92 82 27 -68 109 -27 -43 97 -82 -12 63 -114 32 24 -103 82 -9 -59 115 -42 -9 103 -79 30 57 -105 55 -5 -101 79 -49 -55 96 -71 9 92 -83 64 51 -87 90 -14 -75 87 -74 -40 76 -101 16 58 -96 81 26 -68 111 -24 -40 102 -81 -9 63 -112 32 23 -107 80 -8 -63 110 -44 -11 108 -78 33 62 -103 62 -3 -99 81 -51 -58 93 -74 7 90 -84 66 52 -83 92 -13 -74 90 -74 -41 74 -103 16 55 -97 76 25 -69 110 -22 -39 105 -76 -5 66 -113 33 22 -109 78 -13 -66 109 -45 -9 106 -76 35 62 -102 61 -1 -100 78 -53 -60 90 -78 4 87 -82 64 53 -83 92 -9 -71 92 -70 -39 75 -107 13 54 -101 74 24 -70 113 -24 -38 105 -75 -3 68 -114 32 22 -110 75 -18 -66 107 -46 -11 106 -77 38 66 -101 61 2 -100 79 -52 -61 92 -80 2 85 -86 65 53 -82 95 -6 -71 93 -70 -39 73 -106 16 50 -103 74 23 -70 111 -21 -34 108 -75 -1 69 -110 34 20 -109 74 -19 -69 106 -48 -11 105 -75 38 67 -97 65 2 -96 79 -52 -62 89 -82 0 83 -87 61 53 -79 95 -6 -67 95 -69 -39 75 -105 11 51 -102 69 21 -72 111 -20 -32 110 -70 1 71 -109 34 21 -110 71 -21 -71 105 -49 -12 107 -74 39 69 -95 68 4 -97 81 -53 -62 85 -84 -1 84 -87 64 53 -79 98 -4 -66 95 -68 -36 75 -107 12 48 -105 69 19 -73 111 -21 -35 108 -69 1 73 -109 35 22 -112 72 -21 -72 102 -49 -11 105 -76 39 70 -93 66 6 -96 82 -53 -62 87 -86 -2 82 -88 62 53 -79 98 -2 -64 97 -67 -37 76 -108 10 46 -105 68 18 -73 110 -21 -34 112 -69 2 73 -108 34 22 -112 69 -21 -74 101 -53 -14 106 -73 41 71 -92 70 7 -95 83 -53 -63 86 -85 -1 79 -91 62 53 -80 99 -3 -63 99 -64 -36 74 -106 9 48 -106 69 17 -75 110 -22 -33 112 -69 2 74 -106 33 20 -112 72 -23 -75 101 -53 -11 106 -74 40 73 -93 71 7 -95 80 -54 -63 85 -88 -4 79 -90 62 53 -79 99 -1 -63 97 -65 -38 75 -106 9 48 -108 66 18 -77 110 -21 -33 113 -68 5 76 -107 35 21 -111 69 -22 -74 98 -51 -15 107 -74 40 70 -92 71 6 -95 80 -52 -63 84 -86 -4 77 -90 61 54 -80 99 -3 -62 100 -65 -36 75 -107 10 46 -107 69 16 -75 108 -21 -31 113 -68 2 74 -107 35 21 -111 70 -24 -76 99 -52 -13 106 -74 41 72 -92 70 11 -95 83 -52 -66 83 -86 -5 80 -92 61 53 -80 99 -3 -62 100 -65 -36 77 -108 9 47 -106 67 19 -75 112 -21 -33 111 -69 3 73 -107 36 22 -110 68 -25 -73 99 -52 -15 105 -75 41 71 -93 71 9 -95 80 -55 -66 85 -85 -5 81 -91 62 52 -77 98 -2 -63 100 -66 -37 76 -107 10 48 -107 68 15 -76 109 -21 -33 111 -69 3 75 -106 36 21 -111 70 -23 -75 99 -52 -13 106 -76 39 71 -91 71 8 -96 81 -53 -64 85 -86 -2 79 -91 64 53 -80 99 0 -64 99 -65 -38 75 -108 10 46 -107 68 17 -75 109 -21 -32 111 -68 3 75 -107 34 23 -111 71 -21 -75 102 -52 -13 106 -75 40 72 -95 68 6 -93 83 -52 -63 84 -87 -2 80 -89 61 54 -78 99 -3 -64 101 -67 -38 75 -106 11 47 -106 69 20 -73 110 -19 -32 111 -69 3 74 -108 36 21 -109 72 -22 -74 102 -52 -12 107 -74 40 69 -93 69 7 -98 80 -51 -63 86 -85 0 81 -89 62 54 -79 97 -2 -64 98 -66 -38 76 -107 11 48 -106 68 19 -73 111 -19 -33 110 -71 3 73 -108 34 21 -111 70 -23 -71 104 -47 -11 105 -75 38 69 -94 65 6 -97 78 -54 -64 86 -83 -1 82 -89 63 52 -80 97 -5 -67 96 -68 -40 73 -109 12 50 -106 71 22 -71 111 -21 -35 108 -71 0 70 -110 32 19 -112 71 -20 -68 105 -48 -11 108 -72 37 67 -98 65 4 -99 80 -52 -63 89 -82 1 83 -87 65 54 -82 96 -5 -70 96 -71 -41 72 -105 13 51 -100 74 22 -70 112 -21 -33 107 -72 -4 68 -113 33 20 -109 73 -19 -68 108 -48 -9 107 -76 36 65 -100 63 4 -98 79 -54 -62 90 -79 6 88 -84 65 52 -81 93 -7 -72 92 -73 -40 74 -107 13 52 -100 73 25 -68 112 -21 -36 107 -76 -5 67 -114 30 21 -108 75 -14 -65 109 -46 -9 107 -75 37 64 -102 62 -1 -101 77 -52 -60 92 -77 5 88 -83 65 54 -83 91 -9 -73 88 -73 -40 76 -104 17 53 -100 78 26 -67 112 -21 -37 102 -77 -7 63 -114 30 22 -107 78 -12 -64 110 -42 -8 108 -77 33 61 -106 59 0 -100 78 -50 -58 94 -74 9 90 -83 65 50 -85 90 -13 -75 89 -74 -41 73 -102 18 59 -93 80 27 -67 111 -24 -40 100 -81 -10 63 -113 33 22 -106 81 -10 -60 112 -42 -7 107 -79 30 59 -106 56 -4 -101 80 -48 -56 98 -71 11 93 -82 65 50 -87 86 -16 -80 87 -76 -41 76 -100 22 62 -90 80 29 -69 111 -25 -42 98 -83 -14 63 -114 32 24 -103 83 -6 -57 115 -43 -7 105 -83 26 57 -109 54 -3 -101 82 -47 -52 100 -68 13 92 -83 64 48 -89 85 -22 -80 84 -76 -40 78 -97 24 63 -88 84 30 -69 108 -29 -45 94 -89 -11 60 -114 35 25 -100 88 -5 -56 115 -42 -9 100 -87 25 51 -110 53 -4 -98 83 -43 -50 102 -65 15 96 -83 62 45 -93 80 -23 -85 82 -74 -37 81 -94 28 68 -85 84 29 -70 105 -31 -50 90 -88 -16 62 -111 37 31 -95 91 -1 -53 116 -44 -12 97 -88 22 49 -114 52 -3 -98 85 -39 -44 107 -63 18 94 -84 59 41 -97 77 -26 -85 84 -74 -37 85 -89 33 71 -84 87 29 -72 102 -37 -56 86 -93 -16 61 -112 42 35 -91 93 4 -52 116 -44 -18 96 -94 18 46 -117 50 -3 -97 88 -36 -41 111 -60 17 93 -85 54 38 -103 73 -27 -86 85 -72 -32 88 -85 34 75 -82 84 28 -75 99 -41 -57 85 -94 -16 64 -110 43 40 -87 98 5 -52 115 -48 -19 90 -98 12 44 -118 52 2 -92 94 -31 -36 113 -59 15 89 -90 53 32 -106 68 -31 -84 86 -69 -27 95 -82 38 73 -83 82 22 -80 92 -43 -61 81 -93 -14 65 -105 47 43 -83 101 5 -53 113 -52 -23 85 -101 9 41 -117 55 5 -86 99 -25 -34 118 -61 14 87 -95 44 28 -109 68 -28 -83 90 -62 -22 99 -77 40 76 -86 80 17 -85 88 -46 -65 80 -93 -11 69 -100 53 49 -80 99 5 -55 109 -57 -28 80 -105 8 42 -113 57 11 -82 106 -24 -32 116 -60 8 81 -99 38 26 -111 67 -28 -80 93 -58 -19 103 -75 42 74 -88 74 12 -90 83 -50 -66 82 -90 -5 74 -94 58 51 -78 102 2 -60 103 -63 -33 77 -107 8 43 -110 64 15 -77 108 -21 -33 113 -66 5 78 -104 37 21 -110 68 -24 -75 100 -53 -13 106 -73 40 71 -90 70 10 -95 78 -53 -64 85 -85 -4 81 -87 61 54 -78 100 -6 -65 97 -67 -41 76 -107 10 49 -104 69 20 -72 111 -21 -33 112 -71 1 70 -112 34 19 -110 72 -18 -68 106 -48 -12 107 -73 36 68 -97 64 2 -100 78 -54 -61 89 -79 3 84 -84 66 54 -81 94 -9 -70 92 -74 -41 72 -106 13 55 -100 75 26 -68 111 -22 -37 106 -75 -6 65 -114 31 19 -108 78 -13 -62 111 -44 -7 108 -77 32 61 -103 59 -1 -100 77 -51 -58 95 -73 8 90 -83 64 53 -85 89 -14 -76 89 -75 -41 77 -101 19 59 -92 82 29 -66 112 -25 -43 98 -83 -11 60 -117 34 23 -101 83 -7 -57 117 -42 -8 103 -82 28 55 -111 53 -5 -100 79 -45 -51 102 -68 15 95 -80 65 47 -92 83 -19 -82 85 -77 -41 79 -96 26 67 -85 84 32 -69 105 -29 -48 92 -90 -16 60 -114 34 29 -97 88 -2 -53 115 -42 -10 97 -87 19 48 -115 54 -5 -99 87 -38 -45 107 -63 18 94 -83 57 41 -97 74 -25 -86 82 -75 -36 85 -89 33 72 -84 86 29 -72 100 -39 -56 85 -94 -17 61 -111 41 38 -90 96 2 -50 116 -47 -18 92 -96 14 45 -117 51 -2 -93 93 -33 -37 112 -61 18 91 -89 52 34 -106 69 -30 -86 86 -66 -30 92 -82 39 77 -84 83 24 -79 94 -44 -63 83 -94 -16 68 -104 48 45 -82 100 3 -52 112 -51 -25 85 -101 10 41 -117 58 6 -86 100 -28 -32 115 -62 13 85 -96 43 27 -109 66 -30 -82 90 -62 -24 100 -76 42 75 -85 78 16 -87 84 -50 -63 81 -91 -11 73 -97 57 50 -78 102 4 -57 104 -59 -32 77 -107 9 43 -112 64 12 -81 107 -21 -32 117 -67 6 78 -105 36 22 -113 67 -25 -78 99 -55 -13 106 -74 41 74 -92 70 8 -96 80 -54 -64 84 -85 -4 81 -90 64 53 -79 101 -2 -64 98 -67 -38 74 -107 9 49 -105 69 21 -71 111 -19 -33 109 -69 1 71 -110 32 20 -111 73 -21 -70 106 -47 -9 106 -74 36 66 -100 61 0 -101 78 -52 -60 90 -78 4 90 -84 66 54 -82 92 -10 -74 88 -73 -43 75 -105 16 55 -96 77 28 -69 111 -22 -39 102 -80 -9 61 -114 30 22 -105 81 -11 -60 112 -42 -7 106 -79 31 57 -107 55 -4 -104 80 -48 -54 101 -69 13 94 -81 63 49 -89 84 -21 -80 85 -77 -40 80 -97 26 66 -87 84 30 -69 108 -28 -46 93 -86 -14 59 -113 35 28 -97 89 -1 -55 117 -42 -9 100 -88 20 48 -115 52 -6 -100 87 -41 -45 108 -63 18 93 -84 59 42 -97 75 -26 -87 84 -75 -36 84 -90 34 73 -82 88 28 -74 101 -39 -56 85 -94 -15 62 -108 44 37 -88 96 4 -49 116 -46 -18 91 -96 12 42 -117 52 -1 -90 93 -30 -36 115 -61 17 89 -93 49 31 -108 70 -30 -85 86 -66 -27 97 -78 41 74 -83 82 23 -81 91 -46 -63 81 -94 -15 67 -101 51 45 -81 101 5 -55 110 -56 -28 82 -105 9 42 -114 58 9 -82 103 -22 -33 115 -62 12 82 -100 39 22 -113 67 -28 -78 93 -56 -16 104 -74 42 76 -89 74 13 -92 83 -53 -64 82 -88 -6 78 -91 62 53 -77 100 -2 -61 101 -65 -37 74 -108 6 45 -108 67 19 -73 110 -19 -32 112 -69 2 72 -109 33 19 -111 73 -21 -71 105 -47 -9 108 -72 41 68 -98 66 1 -100 77 -55 -64 88 -82 2 89 -83 65 54 -81 95 -10 -73 92 -73 -41 73 -103 14 55 -97 80 26 -66 113 -20 -38 101 -79 -9 62 -116 31 20 -106 82 -11 -59 113 -42 -8 107 -79 30 57 -108 54 -3 -102 79 -48 -55 100 -68 12 92 -82 65 49 -88 84 -19 -81 83 -76 -40 78 -95 25 64 -87 83 32 -68 107 -31 -46 93 -88 -14 60 -115 37 27 -95 90 -2 -53 117 -42 -12 98 -88 18 47 -115 52 -4 -98 88 -38 -42 108 -62 16 93 -84 57 39 -98 74 -28 -87 83 -75 -34 88 -86 35 74 -82 86 28 -74 97 -40 -56 83 -93 -17 60 -110 45 41 -84 98 5 -51 114 -48 -23 86 -100 10 40 -117 57 3 -89 98 -28 -34 116 -58 15 88 -94 44 28 -109 69 -29 -85 88 -63 -23 100 -76 40 75 -85 80 18 -88 87 -52 -65 81 -93 -12 72 -97 55 51 -78 102 3 -57 105 -58 -34 77 -108 5 42 -112 63 13 -76 107 -19 -30 114 -66 5 76 -107 34 19 -111 69 -23 -74 100 -51 -13 107 -73 42 70 -93 67 5 -97 79 -54 -63 87 -84 0 84 -85 65 55 -79 97 -4 -67 93 -69 -40 73 -107 12 50 -99 72 24 -69 114 -20 -35 105 -79 -6 65 -115 32 21 -108 77 -11 -63 112 -42 -9 108 -78 33 60 -107 58 -2 -101 78 -50 -56 96 -71 11 92 -81 66 51 -88 86 -19 -79 84 -77 -40 76 -98 21 65 -90 85 30 -69 108 -26 -46 93 -87 -14 60 -114 35 29 -99 88 1 -53 116 -43 -11 98 -87 20 49 -114 51 -4 -98 86 -38 -45 110 -63 18 95 -85 58 40 -99 75 -26 -85 79 -73 -35 88 -86 34 75 -82 85 28 -74 99 -40 -59 84 -93 -17 61 -108 45 40 -86 102 5 -51 113 -48 -21 88 -99 10 41 -116 54 3 -86 98 -25 -34 117 -61 16 88 -95 45 28 -108 67 -28 -82 90 -62 -21 98 -75 43 77 -86 78 16 -88 85 -50 -64 82 -92 -10 74 -94 56 51 -79 101 3 -56 105 -61 -31 76 -109 8 44 -110 66 15 -74 109 -19 -32 115 -66 4 74 -108 34 20 -113 70 -24 -72 101 -51 -10 107 -72 40 70 -94 65 5 -98 78 -56 -65 89 -80 3 88 -84 66 54 -80 95 -9 -72 90 -75 -43 72 -106 13 54 -98 79 26 -68 113 -21 -37 103 -80 -11 63 -116 30 21 -105 78 -10 -59 113 -42 -7 106 -80 29 58 -107 54 -7 -102 79 -47 -52 101 -66 15 96 -81 62 45 -89 81 -21 -83 82 -76 -41 80 -95 27 69 -84 87 31 -71 106 -33 -51 90 -92 -16 59 -113 38 34 -94 94 3 -51 118 -44 -16 95 -93 15 43 -116 51 -2 -96 92 -33 -38 115 -59 19 91 -87 52 33 -107 70 -28 -86 85 -69 -29 94 -83 41 78 -81 84 23 -81 92 -46 -62 82 -93 -16 67 -100 52 47 -79 101 4 -54 110 -54 -29 79 -106 8 42 -116 60 11 -81 106 -22 -30 114 -62 10 81 -102 37 21 -111 68 -26 -79 97 -55 -15 105 -71 41 73 -90 70 7 -95 80 -56 -67 84 -87 -3 80 -87 64 55 -78 100 -4 -66 94 -70 -40 73 -109 11 49 -102 72 24 -70 113 -20 -34 108 -74 -3 66 -114 28 19 -109 76 -15 -64 111 -42 -7 108 -75 34 60 -104 58 -2 -100 79 -51 -59 99 -74 14 93 -80 68 51 -86 85 -18 -81 84 -76 -43 77 -98 23 66 -86 84 31 -68 109 -27 -47 92 -91 -15 59 -116 36 29 -94 89 1 -53 118 -41 -12 98 -90 17 45 -118 51 -4 -98 89 -37 -42 110 -60 18 94 -85 55 36 -102 72 -30 -87 82 -71 -32 90 -85 39 75 -83 84 26 -77 95 -45 -60 82 -95 -17 63 -105 49 44 -83 103 3 -51 111 -52 -25 81 -103 9 39 -118 56 8 -84 104 -24 -31 117 -59 13 83 -100 43 21 -112 66 -27 -79 93 -58 -18 104 -72 43 75 -88 73 10 -95 81 -55 -68 84 -90 -5 79 -88 63 53 -77 101 -1 -63 97 -68 -39 71 -109 8 48 -104 72 23 -72 114 -20 -34 106 -73 -4 67 -112 30 20 -109 74 -16 -64 110 -43 -8 109 -77 33 61 -106 61 -1 -104 77 -52 -58 95 -74 10 93 -80 66 51 -84 87 -17 -81 82 -77 -42 75 -99 24 65 -90 86 31 -68 107 -30 -47 94 -89 -17 60 -116 37 30 -94 90 1 -53 120 -42 -13 99 -89 20 45 -119 51 -5 -98 88 -37 -39 112 -60 19 93 -86 54 36 -105 72 -30 -87 81 -72 -31 91 -83 39 76 -83 85 22 -80 95 -47 -62 81 -95 -17 64 -105 51 44 -80 102 5 -52 113 -53 -28 81 -104 9 41 -117 60 8 -82 104 -21 -30 117 -62 11 80 -102 37 21 -113 66 -27 -79 97 -54 -14 106 -72 42 74 -90 69 7 -95 79 -55 -64 86 -86 -1 81 -86 63 54 -79 100 -5 -67 96 -70 -41 72 -110 12 51 -102 74 25 -68 113 -20 -34 106 -76 -7 66 -117 29 19 -108 78 -14 -63 113 -41 -6 108 -77 31 56 -107 55 -4 -102 80 -48 -55 99 -69 12 93 -81 65 49 -89 83 -22 -86 83 -77 -40 79 -94 26 69 -87 88 32 -68 107 -34 -52 90 -92 -19 59 -114 38 32 -92 95 5 -51 120 -43 -15 94 -95 14 45 -120 50 -2 -91 92 -32 -37 115 -58 18 92 -89 50 33 -107 67 -32 -87 86 -67 -25 100 -77 42 78 -84 82 21 -84 89 -48 -63 81 -94 -14 71 -96 55 51 -78 104 4 -56 107 -62 -34 77 -108 7 42 -112 64 14 -78 111 -19 -30 114 -65 3 76 -106 33 21 -113 68 -23 -70 102 -48 -10 108 -72 39 67 -97 65 3 -100 78 -54 -62 87 -81 5 88 -82 66 55 -81 92 -10 -74 89 -75 -43 72 -105 17 56 -92 80 30 -67 111 -23 -42 98 -84 -11 60 -117 30 25 -100 83 -4 -56 117 -39 -7 104 -84 24 51 -114 50 -5 -102 85 -43 -47 108 -62 17 94 -81 59 40 -97 75 -28 -87 83 -76 -36 86 -89 36 74 -80 87 28 -75 98 -40 -59 83 -95 -19 60 -109 45 42 -86 99 6 -51 112 -49 -23 85 -103 8 42 -118 55 4 -86 102 -23 -32 116 -59 14 84 -99 41 24 -114 66 -27 -82 93 -60 -18 104 -75 44 75 -89 75 13 -92 82 -54 -66 83 -87 -4 79 -89 63 53 -77 98 0 -64 96 -70 -40 74 -107 11 50 -104 72 24 -68 114 -19 -33 106 -75 -4 66 -116 29 18 -109 75 -13 -63 113 -41 -6 108 -78 32 59 -108 56 -3 -101 78 -50 -55 99 -69 15 95 -81 65 50 -90 81 -21 -83 82 -77 -40 80 -96 27 66 -85 86 31 -68 106 -34 -52 87 -93 -19 58 -114 38 33 -89 97 5 -51 118 -44 -17 91 -96 13 42 -119 51 -2 -92 95 -30 -34 114 -57 18 91 -90 48 30 -109 67 -32 -85 88 -64 -24 98 -75 42 79 -84 81 21 -84 85 -51 -67 80 -95 -12 72 -93 58 51 -78 103 4 -58 103 -64 -38 75 -109 7 43 -110 66 19 -74 110 -18 -31 114 -69 3 72 -111 31 19 -113 71 -21 -69 107 -47 -7 108 -74 37 67 -101 60 -1 -104 76 -54 -59 92 -74 10 89 -81 68 53 -84 90 -16 -78 85 -77 -43 75 -103 22 62 -90 85 30 -66 109 -28 -46 92 -87 -16 58 -116 34 31 -96 90 -2 -53 119 -41 -11 98 -90 18 47 -117 49 -3 -96 89 -36 -40 113 -59 20 94 -85 54 35 -104 70 -31 -87 83 -71 -29 94 -79 42 79 -83 83 23 -81 92 -49 -63 80 -94 -13 67 -99 53 48 -79 103 5 -53 108 -59 -32 76 -110 5 40 -114 62 14 -76 110 -18 -30 115 -64 5 76 -106 35 18 -113 70 -22 -72 103 -48 -11 109 -71 40 68 -97 64 2 -102 77 -56 -63 88 -78 5 90 -82 67 53 -82 94 -11 -76 86 -76 -43 73 -104 19 59 -91 80 28 -66 111 -24 -41 99 -87 -15 60 -116 31 25 -100 86 -4 -54 119 -40 -8 100 -87 21 48 -114 49 -5 -99 85 -40 -41 110 -60 18 95 -84 58 38 -103 71 -29 -87 82 -72 -31 92 -82 38 77 -82 86 25 -81 91 -45 -62 80 -95 -16 65 -104 50 47 -79 102 6 -53 111 -57 -28 80 -107 5 40 -115 61 11 -79 108 -19 -28 115 -64 8 77 -106 35 19 -115 68 -26 -76 102 -50 -11 107 -71 41 70 -95 66 3 -99 76 -55 -64 87 -81 5 88 -83 66 54 -81 94 -11 -70 88 -74 -43 73 -103 13 56 -94 82 30 -67 113 -23 -41 98 -84 -15 61 -117 32 24 -103 84 -4 -54 117 -39 -8 103 -88 24 49 -114 48 -5 -100 86 -42 -44 110 -61 17 96 -83 57 38 -100 73 -29 -87 81 -71 -33 90 -83 37 77 -81 87 25 -78 92 -43 -63 80 -96 -18 66 -102 50 47 -80 101 6 -53 111 -54 -27 81 -106 5 40 -114 57 11 -80 107 -19 -30 116 -64 9 77 -105 35 18 -114 65 -25 -77 101 -51 -14 109 -73 41 71 -96 66 3 -100 78 -56 -63 87 -81 5 88 -84 66 55 -82 96 -8 -73 89 -74 -44 74 -105 16 57 -92 81 31 -65 113 -23 -41 99 -86 -13 62 -117 31 26 -101 86 -2 -54 119 -38 -8 100 -86 23 49 -117 49 -4 -99 86 -38 -44 111 -62 21 93 -83 58 39 -102 73 -29 -90 82 -73 -33 89 -84 39 76 -82 86 25 -81 95 -47 -64 80 -94 -17 66 -102 52 50 -78 103 7 -54 108 -58 -31 80 -106 7 38 -114 60 11 -79 107 -18 -29 117 -66 5 75 -107 34 19 -112 69 -23 -71 101 -50 -8 109 -72 39 70 -97 66 2 -99 77 -55 -62 89 -80 5 91 -81 67 54 -83 91 -11 -77 86 -77 -44 72 -104 19 60 -90 83 30 -66 111 -25 -42 94 -89 -16 60 -117 33 28 -97 92 -1 -52 118 -41 -13 99 -89 20 47 -119 50 -7 -100 88 -36 -38 113 -60 17 94 -88 54 35 -106 69 -31 -88 85 -69 -26 96 -78 42 76 -81 84 20 -81 91 -48 -65 79 -93 -13 69 -98 55 50 -78 103 5 -56 105 -61 -34 77 -109 6 43 -110 66 17 -76 111 -18 -30 114 -69 4 75 -112 32 18 -113 71 -22 -68 106 -47 -8 108 -74 37 65 -101 57 -1 -101 78 -53 -62 94 -73 11 94 -80 66 55 -87 88 -16 -80 83 -78 -45 75 -98 25 63 -88 85 31 -67 108 -29 -49 93 -92 -16 57 -116 38 34 -93 93 3 -50 118 -44 -15 95 -95 13 42 -119 50 -2 -93 94 -29 -35 118 -59 18 92 -91 48 26 -108 66 -31 -86 87 -64 -22 99 -77 45 78 -83 79 15 -88 85 -52 -67 79 -91 -10 76 -93 62 54 -75 104 1 -60 101 -67 -39 72 -109 9 46 -105 70 23 -69 114 -20 -32 109 -75 -4 68 -114 30 19 -111 76 -15 -63 112 -40 -5 107 -75 31 58 -107 55 -5 -103 78 -50 -53 101 -67 17 97 -77 64 48 -92 81 -23 -85 80 -77 -38 81 -91 31 71 -83 90 30 -72 103 -37 -54 85 -94 -20 60 -112 42 39 -84 99 6 -50 117 -48 -22 86 -102 8 43 -119 53 4 -86 102 -25 -31 118 -60 15 83 -99 40 24 -113 65 -28 -81 95 -57 -14 107 -73 43 73 -88 72 8 -98 77 -55 -68 83 -85 -1 83 -86 66 54 -76 98 -4 -70 91 -71 -43 70 -107 14 56 -97 79 29 -67 115 -21 -38 101 -82 -13 59 -117 31 21 -103 83 -6 -56 118 -40 -8 103 -85 24 50 -115 50 -6 -101 86 -42 -47 110 -61 19 97 -81 58 39 -100 71 -30 -88 83 -72 -31 90 -84 37 77 -81 87 25 -79 94 -48 -62 78 -98 -19 66 -101 51 49 -80 102 5 -55 108 -58 -32 79 -107 4 43 -115 61 15 -75 109 -18 -30 115 -64 6 72 -108 32 17 -115 69 -23 -73 105 -47 -10 111 -70 39 67 -100 61 -2 -102 76 -52 -61 91 -76 11 93 -80 67 55 -84 89 -18 -79 84 -76 -44 77 -100 22 64 -87 87 30 -66 109 -29 -48 93 -91 -17 58 -114 36 33 -94 92 4 -50 120 -42 -17 93 -95 14 41 -117 51 -2 -94 93 -30 -36 115 -58 17 91 -92 47 28 -110 67 -33 -84 88 -61 -21 99 -75 43 78 -85 76 14 -91 84 -53 -67 82 -90 -9 76 -90 61 54 -76 104 -1 -64 96 -68 -39 72 -110 11 47 -103 74 26 -68 114 -18 -35 106 -78 -6 65 -117 29 20 -106 79 -12 -61 116 -42 -4 105 -80 29 56 -111 53 -7 -102 82 -47 -50 104 -64 19 97 -79 62 44 -94 76 -28 -84 80 -76 -36 87 -87 35 72 -80 86 29 -74 95 -43 -61 81 -97 -18 65 -106 48 44 -82 102 6 -51 111 -54 -29 81 -105 7 39 -116 60 10 -78 109 -20 -29 116 -61 7 78 -105 34 18 -115 66 -24 -74 102 -49 -10 109 -72 41 70 -97 64 2 -100 76 -54 -63 91 -79 7 90 -81 69 56 -82 92 -15 -75 85 -78 -44 73 -101 20 61 -89 85 30 -67 111 -24 -46 92 -90 -17 58 -116 36 29 -94 93 2 -51 119 -41 -12 94 -92 13 44 -120 49 -4 -94 92 -31 -36 116 -57 18 91 -90 47 29 -109 67 -33 -87 88 -63 -21 100 -76 44 78 -85 77 15 -91 83 -54 -67 79 -92 -8 77 -90 61 56 -75 100 -1 -63 97 -69 -41 71 -110 9 50 -103 73 27 -68 115 -18 -33 108 -77 -7 60 -117 30 18 -107 79 -11 -59 117 -39 -6 107 -81 28 52 -112 54 -7 -103 81 -45 -49 105 -64 17 96 -79 61 43 -96 74 -28 -87 80 -74 -36 86 -86 36 75 -82 89 28 -76 95 -44 -60 81 -98 -17 63 -104 50 46 -78 102 7 -54 110 -55 -30 79 -107 5 40 -114 60 12 -76 109 -19 -31 115 -65 7 75 -109 32 19 -115 68 -24 -73 105 -49 -7 110 -72 40 68 -98 64 -2 -101 76 -54 -60 92 -75 11 91 -79 66 55 -84 89 -16 -82 84 -79 -42 74 -100 26 66 -85 88 33 -66 108 -31 -49 89 -93 -19 58 -116 38 33 -90 95 5 -50 118 -45 -15 91 -98 11 41 -118 51 -1 -89 97 -27 -32 115 -56 17 86 -94 46 26 -113 65 -31 -84 90 -59 -16 104 -72 44 76 -89 75 10 -94 80 -55 -67 84 -86 -3 83 -85 66 56 -77 100 -5 -68 93 -73 -42 71 -107 12 55 -97 79 29 -65 113 -21 -39 100 -82 -11 60 -117 30 23 -102 85 -4 -52 118 -40 -7 103 -86 22 47 -115 49 -5 -101 86 -40 -45 110 -57 19 95 -86 54 37 -104 70 -32 -87 84 -71 -30 92 -80 40 79 -80 83 21 -82 89 -49 -67 80 -95 -14 70 -96 58 52 -77 106 4 -57 105 -62 -36 72 -111 7 44 -109 66 19 -70 114 -19 -30 113 -72 -2 67 -113 30 17 -110 75 -16 -64 113 -42 -6 110 -77 33 59 -107 55 -5 -104 76 -49 -53 100 -67 17 95 -78 62 46 -92 80 -26 -85 81 -78 -40 83 -90 33 73 -83 89 30 -73 100 -42 -59 82 -95 -17 61 -108 47 42 -82 103 9 -50 112 -52 -25 82 -107 7 39 -117 57 9 -81 108 -20 -30 116 -63 9 78 -105 34 18 -116 65 -26 -73 103 -48 -9 111 -72 41 69 -97 64 0 -102 75 -54 -62 89 -75 10 93 -79 67 54 -83 89 -17 -79 83 -80 -44 74 -99 24 65 -87 86 32 -67 108 -32 -49 90 -92 -17 58 -115 36 33 -91 96 4 -50 118 -44 -16 92 -97 13 41 -120 51 -1 -90 96 -26 -33 119 -58 17 88 -98 42 23 -112 66 -30 -81 92 -57 -16 105 -70 46 74 -88 72 11 -97 79 -55 -67 83 -87 -1 84 -85 67 56 -76 97 -7 -70 92 -74 -45 71 -107 14 57 -94 81 29 -65 114 -22 -40 99 -85 -14 59 -117 30 24 -100 87 -3 -53 121 -38 -7 101 -87 19 45 -117 50 -6 -97 88 -36 -38 114 -58 20 92 -86 52 34 -106 68 -32 -88 86 -67 -28 97 -76 43 78 -82 81 17 -88 84 -53 -67 79 -93 -11 75 -92 61 54 -75 103 2 -61 98 -67 -39 72 -109 8 46 -102 74 22 -69 117 -18 -32 105 -76 -6 63 -116 28 19 -108 77 -10 -58 116 -40 -5 106 -81 27 53 -111 50 -8 -102 81 -46 -47 107 -63 20 97 -80 60 42 -100 73 -31 -90 79 -73 -33 89 -83 38 77 -81 86 26 -77 90 -47 -63 78 -97 -16 66 -101 54 49 -77 104 6 -57 109 -61 -35 76 -110 4 42 -109 64 18 -75 111 -17 -29 114 -70 0 70 -115 28 18 -112 71 -18 -67 109 -43 -7 111 -74 36 59 -106 56 -4 -105 75 -50 -54 101 -68 14 96 -79 66 46 -92 79 -27 -87 81 -78 -40 82 -90 34 74 -80 86 29 -72 101 -42 -60 83 -95 -20 61 -108 45 42 -80 103 8 -50 113 -53 -27 81 -107 5 41 -116 58 8 -80 107 -19 -29 117 -63 7 78 -107 33 18 -117 68 -24 -72 104 -47 -8 111 -73 41 67 -101 63 -3 -103 75 -54 -60 93 -74 11 93 -78 68 53 -86 87 -19 -82 80 -79 -45 77 -97 27 67 -85 89 33 -68 105 -33 -53 85 -94 -19 57 -112 42 38 -88 99 7 -48 116 -48 -20 87 -101 7 38 -118 55 2 -85 103 -23 -29 118 -61 12 82 -101 39 22 -113 66 -29 -78 96 -52 -11 109 -70 41 72 -93 67 2 -100 76 -56 -65 88 -81 5 91 -80 68 56 -82 93 -14 -78 84 -77 -46 74 -102 21 63 -87 85 31 -67 112 -28 -49 91 -92 -20 56 -119 37 31 -91 98 3 -48 120 -43 -16 92 -96 11 42 -119 51 0 -90 95 -28 -33 119 -56 17 87 -96 44 24 -114 65 -32 -83 91 -58 -17 105 -72 44 76 -88 72 9 -97 78 -54 -67 84 -85 2 86 -83 66 57 -76 96 -8 -70 89 -75 -44 70 -106 15 58 -93 81 32 -65 114 -24 -43 94 -88 -17 58 -117 33 27 -97 91 0 -49 120 -40 -11 97 -93 15 43 -121 50 -5 -95 92 -32 -36 116 -55 18 92 -91 48 27 -111 66 -32 -83 89 -62 -23 101 -73 45 80 -86 76 13 -92 82 -58 -68 81 -88 -5 82 -86 65 56 -75 98 -3 -68 94 -75 -43 72 -109 12 53 -97 79 31 -66 113 -21 -40 99 -84 -15 59 -119 30 23 -99 88 -5 -52 118 -41 -9 100 -88 17 46 -118 49 -5 -98 88 -34 -38 115 -58 20 93 -89 52 30 -107 67 -34 -89 85 -65 -23 99 -75 44 80 -81 79 16 -88 83 -53 -69 78 -90 -7 79 -90 64 57 -75 101 -1 -64 96 -70 -42 71 -109 10 49 -99 77 29 -64 114 -20 -36 103 -82 -12 59 -118 30 21 -104 83 -5 -55 119 -38 -7 102 -86 22 48 -116 48 -8 -101 86 -37 -40 110 -59 20 95 -85 53 34 -106 67 -34 -86 84 -68 -26 96 -77 42 79 -82 81 20 -87 85 -55 -67 80 -94 -10 74 -94 62 54 -75 104 2 -60 99 -70 -40 70 -109 8 46 -103 71 25 -66 114 -18 -35 106 -78 -8 61 -116 28 20 -106 82 -9 -55 117 -40 -6 105 -84 23 49 -116 48 -7 -101 83 -40 -42 110 -60 20 97 -84 57 38 -103 70 -32 -89 83 -71 -27 94 -79 43 80 -81 84 22 -84 88 -50 -68 81 -97 -12 72 -94 60 53 -76 105 4 -59 101 -67 -41 70 -110 7 48 -104 71 25 -68 116 -17 -32 108 -77 -7 61 -118 28 18 -107 79 -7 -58 120 -39 -5 106 -80 25 54 -114 50 -8 -101 84 -43 -45 110 -61 21 97 -83 56 38 -102 71 -32 -88 83 -72 -30 96 -80 43 78 -81 85 21 -85 86 -50 -65 79 -93 -13 70 -93 62 54 -73 104 3 -61 101 -65 -38 71 -112 8 46 -105 72 22 -69 114 -17 -33 108 -75 -8 62 -117 27 18 -110 79 -7 -56 115 -40 -5 106 -83 26 51 -115 50 -8 -102 80 -41 -47 110 -60 20 95 -83 57 38 -101 70 -32 -89 83 -72 -31 95 -79 40 79 -79 85 21 -85 87 -50 -67 79 -94 -12 73 -96 59 52 -74 106 4 -59 100 -65 -40 73 -110 8 47 -104 71 22 -68 117 -17 -34 106 -75 -8 64 -116 30 19 -107 78 -9 -59 116 -40 -6 106 -81 26 50 -115 49 -7 -102 83 -43 -46 109 -61 21 97 -83 57 37 -103 69 -31 -90 82 -74 -30 94 -78 43 79 -80 84 21 -84 85 -51 -67 77 -95 -9 74 -95 59 53 -74 105 3 -59 100 -68 -38 73 -111 7 45 -106 73 24 -66 114 -20 -33 107 -76 -9 62 -117 27 18 -108 81 -7 -57 117 -39 -5 106 -84 24 51 -113 50 -7 -103 84 -41 -42 110 -59 21 95 -84 54 37 -104 70 -32 -89 83 -70 -29 94 -78 44 80 -81 83 21 -83 86 -53 -67 78 -94 -12 75 -94 60 55 -74 103 1 -61 100 -68 -40 71 -112 8 46 -103 75 26 -68 115 -16 -34 106 -77 -11 61 -118 28 20 -106 84 -7 -54 119 -39 -7 103 -83 22 51 -116 48 -6 -102 84 -39 -43 113 -59 20 95 -84 53 33 -105 68 -33 -88 84 -68 -29 98 -77 45 80 -80 83 17 -87 84 -55 -67 77 -94 -7 78 -92 61 56 -74 102 0 -65 95 -70 -43 69 -111 8 50 -99 74 29 -65 115 -19 -35 103 -80 -15 59 -118 29 21 -103 85 -4 -52 120 -38 -8 101 -85 20 47 -119 49 -6 -98 89 -33 -37 115 -57 20 95 -88 52 31 -107 66 -35 -89 86 -65 -24 99 -75 45 79 -84 79 16 -92 81 -57 -69 81 -90 -6 79 -88 63 58 -76 101 -3 -66 94 -73 -44 71 -109 12 56 -97 80 31 -65 115 -20 -39 100 -86 -13 56 -118 30 26 -100 89 -1 -50 120 -38 -9 100 -91 17 44 -118 48 -7 -98 92 -30 -36 115 -56 19 91 -92 45 27 -110 65 -33 -86 88 -62 -19 104 -71 45 78 -86 73 13 -96 78 -56 -69 83 -88 -4 83 -84 65 55 -75 99 -8 -73 88 -76 -44 71 -105 15 57 -93 83 35 -64 114 -25 -44 95 -90 -18 57 -119 32 30 -94 94 2 -48 120 -42 -12 95 -95 11 40 -121 52 -3 -93 97 -27 -32 119 -55 17 89 -94 43 24 -113 64 -30 -82 94 -57 -16 105 -69 46 75 -89 72 5 -98 75 -57 -65 85 -82 3 88 -81 68 58 -77 93 -12 -75 86 -78 -47 73 -103 22 62 -87 86 34 -66 111 -29 -49 90 -93 -22 57 -114 35 33 -88 99 6 -49 119 -43 -18 89 -100 9 39 -121 51 2 -87 102 -24 -27 119 -59 12 84 -103 38 19 -116 64 -29 -78 99 -50 -10 110 -70 45 72 -95 64 1 -102 75 -56 -63 90 -75 8 94 -78 69 54 -83 86 -16 -81 81 -80 -44 76 -98 28 69 -84 89 32 -67 106 -34 -53 84 -97 -20 57 -113 42 41 -84 101 8 -48 115 -49 -22 82 -106 6 38 -118 54 7 -81 107 -18 -28 119 -63 10 76 -108 33 18 -115 67 -23 -72 104 -46 -7 111 -73 38 65 -103 58 -5 -105 75 -54 -59 96 -70 13 96 -77 67 49 -89 81 -26 -85 79 -80 -41 82 -90 33 74 -80 90 28 -71 98 -41 -59 81 -95 -20 62 -106 48 45 -77 106 8 -50 110 -55 -31 79 -109 4 40 -116 61 15 -73 113 -15 -27 115 -68 0 69 -113 28 16 -115 72 -18 -64 113 -40 -3 109 -76 32 58 -108 51 -6 -104 79 -48 -53 104 -65 18 99 -81 61 41 -97 74 -28 -89 80 -74 -33 89 -83 39 78 -79 87 26 -82 92 -49 -66 79 -96 -14 68 -99 57 54 -75 107 4 -57 102 -65 -38 72 -112 4 45 -107 73 24 -67 115 -18 -31 109 -76 -9 65 -118 28 18 -107 79 -9 -56 117 -37 -5 106 -82 26 49 -115 49 -8 -101 83 -38 -43 109 -59 21 95 -85 53 35 -105 68 -33 -89 85 -69 -27 96 -76 46 80 -81 82 19 -87 81 -53 -70 78 -92 -10 78 -90 64 56 -74 102 -3 -66 93 -72 -42 69 -110 13 52 -98 80 29 -64 115 -21 -39 100 -85 -14 58 -119 31 25 -102 90 0 -51 121 -40 -8 99 -91 16 43 -120 47 -4 -95 91 -30 -33 118 -56 20 89 -92 45 27 -114 64 -32 -83 90 -58 -17 105 -71 43 78 -88 73 7 -98 77 -57 -69 83 -84 1 87 -82 67 56 -77 96 -11 -77 86 -78 -47 71 -105 19 63 -89 86 34 -62 110 -29 -47 91 -92 -20 57 -117 36 33 -88 97 6 -47 119 -43 -17 89 -99 7 39 -120 52 2 -86 103 -23 -27 121 -59 12 83 -101 38 18 -115 64 -29 -76 101 -50 -9 109 -69 43 70 -98 61 -3 -104 75 -55 -62 91 -75 10 94 -78 69 53 -84 85 -20 -84 80 -78 -42 76 -93 30 73 -82 88 31 -69 103 -38 -58 82 -97 -21 61 -108 46 43 -80 105 9 -49 113 -55 -28 78 -112 4 37 -116 60 12 -75 110 -19 -27 116 -66 2 71 -112 30 16 -113 69 -19 -65 112 -42 -4 108 -76 32 60 -110 54 -7 -106 77 -49 -52 105 -65 17 99 -78 64 44 -94 73 -29 -89 80 -78 -34 89 -83 40 79 -78 89 25 -80 90 -50 -68 77 -97 -16 70 -97 58 54 -76 105 5 -58 103 -65 -40 71 -113 4 46 -106 74 24 -65 114 -17 -34 108 -79 -10 62 -117 27 18 -106 80 -4 -55 118 -39 -6 105 -86 23 48 -116 46 -6 -100 84 -37 -38 112 -60 21 95 -86 53 32 -109 64 -34 -88 85 -66 -23 101 -73 48 79 -86 79 13 -92 80 -56 -70 80 -90 -3 84 -86 69 58 -78 99 -4 -70 89 -76 -46 69 -107 16 57 -92 83 33 -63 113 -23 -41 94 -89 -17 56 -117 34 30 -94 95 6 -48 119 -42 -16 93 -96 11 39 -122 49 1 -89 99 -26 -29 120 -56 16 83 -99 38 20 -114 63 -30 -79 99 -52 -12 111 -71 44 72 -95 64 0 -104 73 -56 -62 91 -76 9 92 -76 69 53 -83 87 -18 -81 79 -80 -43 79 -96 26 71 -82 88 34 -67 105 -36 -57 80 -97 -21 59 -109 44 43 -81 104 10 -51 113 -52 -28 79 -108 3 39 -115 59 14 -75 111 -16 -25 116 -68 3 71 -112 27 15 -113 70 -18 -66 111 -42 -4 110 -73 34 59 -110 52 -9 -103 76 -47 -51 102 -62 18 99 -79 64 43 -100 74 -30 -90 79 -75 -34 90 -81 41 78 -78 86 23 -82 89 -52 -66 75 -96 -13 71 -97 61 55 -74 105 3 -61 100 -69 -41 70 -111 5 47 -104 76 25 -65 115 -17 -34 101 -80 -11 61 -121 31 22 -105 84 -3 -55 119 -38 -7 102 -88 20 45 -119 47 -9 -97 91 -33 -37 116 -55 20 93 -88 49 26 -112 63 -33 -85 87 -60 -18 105 -71 45 78 -84 73 7 -98 78 -59 -67 82 -83 2 85 -81 69 57 -78 97 -11 -75 85 -77 -47 70 -104 19 64 -86 88 35 -64 111 -28 -50 87 -93 -21 57 -116 36 34 -88 99 6 -48 119 -45 -20 87 -104 6 37 -119 54 2 -84 104 -20 -28 119 -61 10 78 -107 33 16 -117 66 -25 -71 102 -47 -6 110 -71 39 66 -102 57 -4 -106 75 -55 -60 96 -69 14 98 -76 66 48 -93 80 -26 -87 79 -77 -39 85 -89 37 76 -79 87 28 -74 95 -44 -64 77 -99 -18 65 -101 54 48 -77 106 7 -54 106 -63 -37 73 -112 6 43 -106 70 22 -68 115 -17 -31 111 -76 -7 63 -117 27 19 -107 81 -7 -55 118 -38 -4 105 -82 23 48 -116 48 -8 -102 85 -38 -41 112 -56 20 95 -87 53 31 -109 65 -33 -89 85 -65 -22 102 -74 46 79 -83 78 13 -93 80 -56 -70 81 -89 -2 83 -85 67 57 -75 99 -6 -71 90 -75 -45 69 -106 17 59 -90 84 33 -63 113 -26 -47 91 -92 -19 56 -117 37 32 -91 94 6 -46 122 -45 -16 88 -101 9 40 -121 50 2 -85 101 -21 -28 120 -60 13 81 -103 34 18 -115 68 -27 -76 101 -48 -7 111 -71 40 68 -99 59 -3 -104 75 -55 -62 95 -70 16 97 -76 67 50 -89 83 -25 -87 78 -80 -41 83 -89 33 75 -79 89 29 -74 98 -43 -63 78 -98 -19 66 -102 55 50 -77 105 7 -55 106 -61 -37 72 -113 5 42 -110 68 21 -69 115 -15 -28 109 -75 -5 63 -117 28 17 -108 81 -11 -56 118 -37 -5 104 -81 24 49 -118 47 -8 -101 84 -39 -39 113 -56 21 97 -86 56 32 -107 66 -35 -89 85 -66 -24 102 -73 46 79 -84 79 12 -95 78 -58 -68 80 -87 -2 84 -83 70 56 -77 99 -7 -72 86 -79 -47 70 -107 16 59 -90 86 33 -64 113 -27 -47 90 -92 -20 54 -118 37 32 -89 97 6 -46 119 -43 -19 88 -102 8 36 -121 55 6 -83 106 -19 -27 117 -58 11 78 -104 32 17 -117 67 -27 -74 105 -44 -4 112 -68 40 66 -101 58 -3 -105 75 -53 -58 97 -68 16 98 -76 66 49 -93 77 -28 -90 79 -78 -38 85 -87 39 79 -79 89 29 -76 94 -47 -66 77 -98 -15 67 -99 56 52 -75 105 5 -56 103 -64 -37 70 -113 5 44 -105 73 25 -66 116 -16 -33 107 -79 -10 60 -120 26 18 -106 83 -5 -52 121 -39 -7 104 -86 19 45 -120 47 -8 -99 89 -33 -37 116 -56 22 95 -89 47 28 -113 63 -35 -85 88 -60 -17 107 -69 46 78 -88 75 7 -98 74 -59 -67 82 -83 3 88 -78 70 57 -79 95 -13 -76 83 -80 -45 74 -101 22 66 -85 88 35 -67 108 -32 -52 86 -95 -21 57 -112 42 40 -82 102 8 -48 117 -52 -25 82 -105 4 37 -117 56 10 -77 110 -16 -25 117 -64 3 70 -111 28 13 -116 70 -21 -65 112 -41 -3 110 -74 33 59 -108 51 -10 -105 78 -47 -51 105 -62 20 99 -81 61 39 -101 72 -32 -92 82 -72 -31 95 -77 44 81 -78 84 22 -86 86 -54 -71 78 -95 -11 76 -91 64 56 -75 105 -2 -64 96 -74 -44 68 -111 10 51 -97 80 29 -63 117 -21 -38 97 -86 -16 55 -119 31 27 -98 92 3 -49 120 -41 -12 92 -95 11 39 -122 47 0 -91 99 -25 -29 119 -57 17 85 -99 38 19 -114 63 -29 -77 101 -50 -8 110 -67 45 70 -97 61 -4 -104 74 -56 -63 92 -73 11 96 -76 68 53 -88 83 -22 -85 79 -80 -41 82 -91 33 77 -79 90 29 -72 98 -43 -63 77 -97 -18 63 -104 52 50 -76 107 7 -53 108 -60 -38 70 -112 3 43 -109 67 22 -68 118 -14 -31 108 -75 -9 61 -118 26 18 -109 80 -6 -54 117 -36 -6 106 -85 21 45 -119 47 -9 -101 87 -37 -38 115 -57 22 95 -88 50 31 -111 65 -34 -86 89 -62 -20 105 -69 47 79 -86 74 9 -96 75 -61 -70 84 -84 4 88 -79 71 56 -78 93 -14 -79 83 -81 -45 73 -102 22 66 -83 91 34 -66 108 -33 -53 83 -96 -22 59 -112 42 42 -84 104 9 -48 116 -52 -27 80 -108 1 37 -115 59 13 -77 112 -14 -28 118 -64 4 70 -112 27 15 -113 73 -17 -64 112 -40 -2 111 -75 32 56 -111 50 -9 -103 78 -46 -48 107 -59 22 97 -82 61 39 -102 70 -33 -91 80 -70 -29 96 -76 45 79 -79 83 17 -89 82 -57 -70 79 -93 -6 78 -86 65 58 -75 104 -4 -68 90 -75 -47 67 -111 13 56 -94 83 33 -62 114 -23 -45 94 -91 -20 55 -117 33 30 -93 98 7 -48 119 -42 -19 88 -101 9 38 -120 51 0 -84 103 -19 -27 121 -61 12 77 -104 32 16 -117 66 -25 -74 106 -46 -6 112 -71 38 65 -103 55 -6 -106 72 -53 -55 101 -67 17 99 -77 67 46 -95 75 -29 -91 78 -77 -35 90 -83 40 81 -77 88 26 -81 90 -50 -68 78 -97 -15 72 -94 63 56 -73 108 5 -61 98 -70 -43 69 -112 8 48 -99 79 29 -62 116 -19 -36 100 -85 -15 56 -118 29 24 -97 89 1 -48 122 -37 -9 96 -95 12 41 -121 47 -3 -92 96 -25 -30 118 -56 17 84 -99 38 21 -116 63 -31 -78 98 -51 -9 110 -69 44 72 -97 61 -2 -107 75 -58 -61 93 -72 13 97 -76 70 52 -87 82 -25 -87 77 -79 -41 81 -90 36 76 -79 91 31 -75 96 -44 -64 80 -100 -18 63 -102 57 50 -75 108 9 -54 104 -62 -40 71 -112 4 44 -107 73 24 -65 116 -15 -33 106 -78 -11 58 -121 27 20 -104 86 -3 -51 121 -36 -7 102 -87 17 43 -121 49 -9 -95 90 -31 -34 118 -54 19 92 -94 45 24 -113 61 -32 -84 91 -55 -14 110 -67 47 75 -91 67 2 -101 72 -58 -65 86 -78 9 93 -78 71 55 -83 87 -19 -82 80 -80 -43 78 -93 30 73 -80 92 32 -68 102 -42 -61 78 -97 -24 61 -106 49 48 -75 106 7 -54 108 -59 -36 73 -111 4 42 -110 67 19 -69 117 -14 -29 112 -73 -8 62 -118 26 19 -109 79 -6 -55 118 -36 -5 105 -83 21 46 -120 45 -8 -102 87 -37 -39 116 -56 22 96 -87 49 28 -114 63 -35 -85 87 -60 -17 107 -70 48 78 -89 73 6 -99 73 -58 -69 85 -82 5 91 -77 70 56 -81 91 -15 -79 80 -80 -46 75 -97 25 70 -80 90 34 -68 104 -39 -59 80 -98 -20 57 -108 47 46 -78 106 10 -49 113 -56 -31 77 -112 2 39 -112 64 18 -70 115 -16 -30 112 -74 -4 65 -118 27 18 -110 77 -11 -58 118 -37 -5 108 -82 24 47 -117 48 -9 -104 85 -38 -38 114 -57 21 94 -87 51 27 -111 62 -34 -87 87 -61 -17 105 -70 46 78 -86 73 8 -98 75 -59 -69 82 -84 4 89 -80 71 58 -78 91 -14 -81 81 -81 -47 72 -101 23 69 -83 91 35 -65 106 -36 -56 83 -98 -24 58 -111 47 43 -81 104 8 -49 113 -55 -31 77 -110 2 41 -113 64 18 -72 114 -14 -26 114 -71 -1 64 -120 26 15 -112 77 -11 -57 118 -38 -3 108 -81 26 51 -116 47 -9 -101 83 -38 -39 114 -55 24 97 -86 51 31 -110 64 -36 -87 86 -63 -19 106 -69 48 79 -85 73 9 -96 76 -59 -68 82 -84 4 90 -80 71 60 -80 91 -12 -81 83 -80 -45 74 -101 25 68 -82 89 35 -65 104 -35 -57 82 -99 -21 56 -109 46 44 -80 106 9 -49 113 -56 -30 76 -109 4 38 -114 63 19 -69 117 -14 -26 113 -70 -4 63 -117 27 13 -111 77 -10 -58 120 -36 -2 107 -80 23 47 -119 45 -10 -102 84 -39 -40 114 -55 22 95 -86 50 29 -112 64 -35 -87 88 -62 -18 105 -69 47 79 -87 73 7 -97 75 -57 -69 84 -84 4 89 -78 70 58 -79 90 -16 -80 81 -80 -47 75 -98 25 70 -79 91 34 -66 104 -38 -57 81 -100 -22 59 -110 48 47 -78 104 9 -49 112 -57 -31 75 -111 4 38 -110 65 18 -70 116 -14 -27 112 -72 -4 63 -118 26 18 -111 79 -8 -55 119 -36 -4 106 -83 22 47 -119 45 -10 -101 86 -34 -37 116 -55 22 93 -90 48 27 -113 62 -35 -87 89 -59 -16 107 -67 47 76 -88 69 5 -102 74 -58 -67 86 -80 8 92 -75 70 56 -82 88 -19 -83 79 -82 -45 75 -94 29 73 -79 92 32 -69 101 -41 -60 79 -100 -22 62 -105 49 48 -76 106 10 -51 109 -61 -35 72 -110 3 42 -109 68 22 -65 115 -15 -30 107 -76 -9 60 -119 25 19 -107 83 -4 -53 121 -37 -6 103 -89 17 43 -120 46 -7 -99 92 -32 -33 118 -55 21 91 -95 44 22 -114 61 -32 -83 94 -55 -13 111 -67 45 75 -94 66 1 -105 76 -57 -62 93 -75 12 95 -76 70 55 -87 82 -21 -89 77 -81 -42 82 -90 34 75 -79 91 32 -73 96 -44 -64 76 -99 -19 67 -101 55 54 -72 106 6 -56 102 -66 -41 69 -113 5 47 -104 73 26 -64 118 -16 -34 104 -81 -14 57 -121 27 21 -101 88 -1 -49 123 -36 -11 98 -93 14 39 -122 47 -3 -93 97 -25 -32 121 -55 17 87 -99 37 17 -119 63 -30 -79 101 -48 -7 112 -69 44 70 -98 59 -5 -106 72 -54 -60 99 -67 15 98 -78 65 49 -93 78 -29 -90 77 -79 -37 89 -86 41 80 -78 87 27 -80 90 -51 -70 75 -98 -14 72 -94 62 60 -72 107 3 -62 95 -72 -43 67 -109 10 51 -96 81 33 -61 118 -21 -40 95 -88 -17 54 -121 32 28 -95 95 5 -46 121 -42 -16 90 -102 7 38 -122 52 3 -85 104 -20 -25 122 -58 10 79 -107 32 14 -118 66 -23 -71 107 -41 -3 113 -72 38 61 -107 55 -7 -107 74 -49 -52 104 -63 21 100 -78 63 40 -102 71 -33 -91 78 -72 -32 95 -77 46 82 -79 83 17 -86 80 -55 -71 78 -93 -7 81 -85 66 59 -74 99 -6 -69 89 -78 -47 68 -108 17 61 -88 90 34 -63 114 -27 -48 87 -96 -22 56 -114 37 38 -84 100 9 -48 116 -50 -23 83 -108 3 37 -119 56 12 -77 111 -14 -24 117 -66 1 70 -115 26 14 -113 72 -15 -61 115 -37 -1 110 -77 28 52 -115 48 -10 -105 82 -40 -42 113 -55 21 97 -85 56 31 -108 63 -36 -90 85 -64 -20 105 -71 47 79 -86 73 10 -96 75 -59 -70 83 -85 4 88 -78 71 58 -78 91 -16 -80 81 -83 -46 74 -100 26 71 -79 90 35 -68 103 -38 -59 80 -102 -22 59 -107 49 47 -77 108 10 -50 109 -60 -35 75 -112 3 44 -110 67 21 -66 118 -15 -29 108 -75 -10 60 -120 27 18 -106 83 -5 -51 121 -37 -5 102 -88 17 42 -120 46 -6 -95 91 -29 -31 119 -54 20 91 -95 41 21 -118 61 -31 -84 95 -52 -9 112 -67 45 72 -95 65 -1 -108 73 -60 -64 94 -73 15 98 -75 68 50 -90 79 -26 -88 77 -81 -39 84 -84 38 78 -79 90 28 -76 93 -50 -66 74 -99 -15 69 -95 59 55 -72 106 4 -61 98 -72 -44 70 -112 8 50 -98 80 31 -65 117 -18 -42 99 -87 -19 52 -120 29 30 -93 96 6 -47 124 -42 -17 89 -101 5 37 -120 51 4 -86 106 -20 -25 119 -60 9 77 -107 30 14 -116 64 -23 -69 109 -41 -3 113 -73 36 59 -108 51 -10 -107 76 -48 -48 107 -60 23 99 -79 59 39 -102 69 -34 -92 81 -72 -26 99 -73 46 82 -81 81 16 -91 80 -60 -73 79 -90 -2 85 -83 68 59 -75 97 -9 -74 86 -78 -48 68 -103 21 66 -85 89 36 -62 108 -33 -54 83 -98 -24 56 -114 42 41 -81 105 10 -50 115 -54 -29 75 -113 1 37 -114 63 15 -71 115 -14 -26 114 -71 -4 65 -118 26 15 -112 78 -9 -54 119 -38 -3 105 -84 23 44 -120 47 -11 -100 87 -32 -35 119 -54 22 93 -91 44 22 -114 62 -34 -84 92 -57 -12 110 -68 47 76 -92 66 -2 -103 72 -58 -64 92 -73 12 97 -75 70 55 -88 83 -25 -87 77 -80 -42 81 -87 36 77 -76 92 28 -77 94 -48 -67 75 -98 -18 67 -95 61 55 -72 107 5 -60 100 -70 -44 67 -111 5 50 -99 78 31 -61 117 -18 -38 97 -87 -16 55 -120 31 27 -96 94 6 -46 123 -41 -16 91 -102 6 36 -122 51 2 -85 103 -21 -25 121 -61 10 78 -107 31 13 -118 68 -22 -70 109 -40 -3 114 -71 34 60 -108 50 -9 -108 77 -48 -50 108 -61 21 101 -79 58 36 -104 66 -34 -92 81 -70 -27 99 -73 47 83 -81 80 14 -94 78 -61 -70 81 -88 -1 86 -79 70 58 -75 95 -10 -77 83 -80 -46 70 -102 25 68 -82 90 34 -66 107 -35 -55 80 -98 -24 59 -107 46 45 -78 106 9 -49 111 -57 -33 75 -114 4 41 -111 66 21 -66 117 -14 -31 110 -76 -8 59 -120 26 17 -107 81 -4 -52 124 -36 -6 101 -89 17 42 -122 45 -6 -95 92 -27 -33 120 -55 20 90 -96 41 18 -117 61 -33 -80 97 -51 -9 112 -68 44 72 -100 61 -6 -107 71 -57 -62 96 -68 16 101 -74 68 50 -93 77 -30 -88 75 -77 -38 89 -83 43 79 -77 89 25 -85 87 -55 -68 75 -96 -13 76 -90 64 60 -71 105 -2 -66 90 -74 -49 67 -108 12 55 -91 85 34 -60 115 -25 -45 90 -94 -23 54 -118 37 34 -87 102 10 -47 121 -49 -24 83 -109 1 35 -120 57 10 -76 110 -14 -25 116 -64 1 69 -115 26 15 -113 73 -15 -60 118 -36 -1 110 -79 27 50 -117 44 -11 -105 85 -38 -40 115 -53 23 94 -88 50 30 -113 62 -35 -87 89 -59 -15 108 -67 49 77 -88 69 2 -102 73 -60 -68 90 -78 10 93 -76 71 54 -83 85 -24 -86 78 -81 -43 81 -93 35 77 -78 92 30 -73 96 -45 -66 77 -99 -18 65 -98 58 55 -72 107 5 -57 99 -70 -42 67 -114 5 48 -100 79 31 -62 118 -18 -37 96 -87 -20 54 -120 31 26 -94 95 6 -46 126 -40 -17 90 -104 7 36 -123 51 4 -84 107 -18 -24 122 -60 9 77 -108 29 14 -118 68 -20 -67 111 -38 -1 113 -72 33 56 -112 50 -11 -107 78 -45 -46 111 -58 25 99 -83 55 33 -107 65 -35 -91 84 -66 -23 106 -71 48 79 -84 77 11 -97 75 -60 -70 81 -84 2 91 -78 71 58 -79 91 -17 -82 81 -82 -46 76 -96 31 71 -80 94 35 -68 101 -41 -61 79 -101 -22 62 -105 50 51 -73 109 8 -54 106 -64 -41 68 -114 4 46 -103 73 26 -64 119 -15 -34 103 -82 -13 55 -121 28 21 -100 90 2 -47 123 -38 -11 94 -95 10 35 -123 47 -2 -88 103 -21 -27 120 -57 14 82 -106 34 14 -118 64 -24 -73 107 -42 -3 114 -71 36 62 -109 53 -7 -109 74 -47 -49 108 -60 21 99 -79 61 38 -103 68 -36 -91 80 -69 -24 98 -75 48 83 -80 79 12 -94 78 -59 -70 80 -86 1 86 -81 70 60 -75 93 -12 -79 83 -82 -46 72 -100 24 68 -81 92 33 -65 105 -37 -58 79 -98 -24 57 -108 49 47 -76 108 9 -51 108 -60 -36 71 -114 3 43 -108 71 26 -65 119 -15 -32 108 -80 -13 58 -119 25 21 -102 88 0 -50 123 -37 -8 99 -95 9 38 -123 48 -2 -92 101 -22 -27 120 -54 15 81 -101 36 17 -118 64 -26 -74 105 -46 -3 115 -70 39 64 -106 53 -9 -108 73 -50 -52 105 -61 22 101 -78 62 41 -102 66 -33 -91 81 -72 -27 98 -74 48 82 -79 81 15 -93 79 -60 -71 77 -87 -2 86 -81 72 61 -77 94 -13 -78 81 -81 -46 73 -101 25 69 -81 94 35 -66 104 -38 -60 81 -100 -23 61 -108 49 47 -76 108 11 -51 110 -62 -37 70 -114 1 41 -110 71 25 -63 119 -16 -33 106 -79 -12 55 -121 27 20 -102 89 1 -48 123 -37 -9 96 -95 11 37 -125 46 -3 -90 100 -25 -26 121 -55 15 81 -105 34 15 -118 63 -27 -73 106 -43 -2 113 -70 38 62 -106 53 -10 -108 74 -50 -52 106 -61 22 102 -78 59 38 -105 69 -35 -92 80 -69 -27 99 -74 46 82 -82 80 14 -94 76 -59 -72 79 -87 -1 85 -79 70 60 -78 94 -13 -78 82 -83 -47 73 -98 26 68 -80 94 36 -69 102 -38 -60 78 -101 -22 60 -106 52 51 -76 108 10 -52 106 -63 -41 69 -115 7 44 -106 74 29 -63 117 -15 -34 104 -83 -15 56 -122 28 23 -100 93 2 -48 122 -39 -14 93 -96 7 36 -123 48 0 -88 103 -22 -27 122 -56 11 78 -107 31 14 -118 66 -23 -69 110 -39 -2 113 -71 36 59 -110 50 -12 -110 77 -45 -48 109 -57 24 100 -80 56 36 -106 65 -36 -91 81 -67 -22 104 -70 49 81 -80 75 7 -97 75 -59 -70 85 -84 5 91 -78 71 59 -81 90 -19 -84 79 -82 -45 77 -95 32 76 -78 93 33 -71 98 -44 -67 75 -101 -21 65 -102 57 54 -72 108 9 -56 100 -67 -43 67 -115 5 48 -101 78 30 -62 117 -17 -38 98 -89 -18 53 -121 31 29 -94 97 8 -45 123 -43 -16 88 -100 5 35 -124 52 4 -83 111 -17 -23 120 -62 5 72 -111 28 14 -116 68 -19 -65 114 -36 -1 111 -77 29 54 -117 47 -11 -109 81 -41 -39 114 -55 24 99 -87 51 30 -112 61 -35 -90 88 -60 -14 107 -67 49 77 -89 70 1 -104 71 -60 -67 89 -77 11 97 -76 70 53 -85 84 -25 -90 76 -80 -42 83 -88 36 80 -76 90 29 -77 90 -50 -70 75 -99 -15 72 -94 62 60 -70 105 2 -64 92 -75 -47 68 -111 11 54 -93 84 36 -61 114 -23 -46 90 -94 -23 53 -117 35 35 -86 103 11 -46 118 -48 -24 81 -109 2 36 -118 59 14 -73 114 -13 -27 115 -69 -3 64 -117 24 13 -112 78 -9 -56 121 -33 -3 106 -84 20 44 -122 47 -10 -100 89 -30 -32 119 -53 22 91 -95 41 20 -117 61 -32 -81 99 -52 -7 113 -67 45 69 -98 59 -6 -107 72 -56 -59 99 -67 18 101 -75 67 48 -97 74 -32 -92 76 -75 -34 93 -79 47 84 -75 86 18 -88 79 -56 -74 75 -94 -5 83 -84 71 61 -75 98 -8 -75 84 -82 -47 67 -104 22 65 -83 90 36 -64 107 -33 -56 81 -101 -23 58 -110 46 45 -75 109 9 -50 111 -61 -37 71 -114 1 43 -108 71 26 -64 120 -14 -30 106 -79 -13 58 -122 26 22 -103 88 2 -46 126 -37 -13 97 -94 11 37 -125 46 0 -90 103 -20 -25 121 -57 13 79 -107 31 12 -118 66 -22 -70 109 -40 -1 115 -71 36 59 -111 48 -12 -109 76 -46 -46 111 -57 24 100 -83 57 34 -107 64 -38 -91 81 -64 -20 105 -69 51 80 -84 73 7 -101 74 -61 -70 86 -83 10 94 -76 72 57 -82 87 -22 -87 76 -83 -45 78 -91 34 76 -76 91 30 -74 94 -48 -67 74 -100 -17 69 -96 62 58 -71 107 2 -62 96 -72 -48 67 -111 10 52 -94 85 34 -61 116 -22 -45 93 -94 -24 51 -119 36 35 -88 102 12 -45 118 -46 -25 82 -109 1 34 -118 59 14 -74 115 -15 -26 115 -68 -1 64 -118 25 13 -112 76 -10 -55 123 -34 -3 107 -85 21 44 -122 45 -9 -100 91 -29 -31 121 -52 20 90 -93 42 18 -119 59 -32 -81 97 -49 -7 114 -68 45 68 -100 57 -8 -108 72 -55 -57 100 -66 23 100 -76 65 44 -98 71 -34 -93 79 -74 -30 94 -74 46 82 -76 82 18 -90 79 -61 -74 76 -91 -2 85 -83 71 61 -75 98 -11 -77 82 -81 -48 71 -100 25 68 -81 91 37 -67 104 -39 -59 79 -100 -24 61 -106 52 52 -75 107 10 -54 106 -64 -41 69 -114 4 43 -103 76 28 -62 120 -17 -36 100 -86 -17 54 -121 28 24 -95 95 4 -44 122 -40 -12 91 -103 5 35 -123 50 6 -80 109 -15 -23 119 -62 7 72 -112 27 12 -116 69 -17 -63 115 -39 -1 114 -76 29 49 -118 46 -13 -106 82 -38 -40 115 -52 24 96 -88 47 26 -114 59 -35 -88 93 -58 -14 112 -66 48 76 -91 64 -3 -106 71 -59 -63 94 -71 14 99 -75 70 52 -91 77 -30 -92 77 -80 -39 90 -82 43 85 -74 89 24 -84 84 -56 -71 77 -93 -9 78 -84 70 61 -71 102 -5 -72 85 -80 -50 66 -105 19 66 -86 91 37 -62 111 -33 -55 82 -100 -24 55 -111 45 47 -78 107 11 -46 110 -59 -34 70 -114 0 41 -109 70 24 -64 119 -12 -32 105 -79 -14 57 -123 25 21 -101 90 2 -47 123 -38 -13 95 -96 8 36 -123 49 -1 -87 103 -20 -25 121 -57 11 76 -110 26 12 -118 65 -23 -68 112 -39 -2 113 -75 33 54 -117 46 -12 -105 79 -41 -41 113 -56 24 99 -82 53 30 -113 63 -39 -89 88 -61 -16 108 -68 51 77 -89 69 2 -103 73 -60 -65 89 -74 12 98 -74 72 52 -91 80 -28 -90 74 -80 -39 86 -84 40 81 -74 90 25 -81 87 -54 -72 73 -98 -11 77 -88 67 62 -71 103 -3 -69 88 -80 -50 67 -105 15 61 -85 92 38 -63 111 -31 -53 84 -97 -26 56 -114 42 45 -79 107 12 -48 114 -56 -34 71 -114 2 40 -109 68 23 -66 121 -14 -32 108 -79 -13 56 -122 25 21 -103 88 3 -46 123 -37 -9 96 -99 9 37 -123 48 0 -87 105 -20 -25 123 -59 12 76 -110 31 14 -116 67 -23 -68 112 -37 0 113 -74 33 55 -112 46 -12 -105 80 -42 -41 115 -53 25 98 -84 49 27 -113 60 -37 -88 89 -60 -14 109 -66 48 77 -90 67 2 -105 70 -60 -66 90 -73 13 98 -74 72 51 -90 79 -29 -91 72 -79 -38 86 -82 43 81 -75 88 24 -85 85 -56 -73 74 -94 -10 80 -87 70 61 -72 99 -3 -73 86 -81 -50 70 -105 18 64 -82 90 36 -63 110 -33 -56 81 -100 -23 56 -111 49 48 -77 108 12 -50 110 -61 -37 70 -114 1 42 -108 72 27 -63 119 -15 -32 105 -83 -15 55 -124 26 25 -98 90 5 -45 124 -37 -13 91 -100 6 35 -124 50 2 -84 107 -17 -24 123 -61 8 73 -112 25 12 -116 69 -18 -64 117 -36 -2 114 -77 29 51 -118 44 -12 -104 84 -39 -36 118 -53 24 95 -89 47 24 -116 61 -35 -86 93 -57 -10 114 -65 48 74 -97 61 -4 -108 70 -58 -61 95 -68 17 100 -75 67 49 -94 74 -31 -92 76 -77 -34 92 -78 45 83 -77 84 18 -89 79 -59 -73 76 -93 -4 84 -80 72 62 -74 97 -10 -78 81 -83 -49 69 -100 22 72 -80 92 36 -66 103 -41 -62 77 -101 -23 62 -105 52 52 -75 109 10 -54 104 -65 -43 68 -115 3 46 -99 77 31 -62 120 -19 -39 97 -88 -21 53 -122 30 29 -92 99 10 -43 124 -44 -19 83 -107 2 33 -121 55 10 -76 115 -12 -24 117 -68 -1 66 -119 22 11 -110 76 -8 -55 121 -33 -1 106 -83 20 41 -123 44 -11 -100 91 -28 -32 120 -52 20 89 -98 38 18 -120 59 -31 -79 101 -46 -5 115 -69 41 68 -103 53 -8 -109 73 -52 -52 103 -61 23 101 -79 61 38 -105 67 -35 -92 81 -69 -25 100 -70 49 82 -81 78 10 -98 74 -60 -72 82 -83 4 95 -76 72 60 -80 89 -21 -87 76 -84 -45 80 -91 37 78 -76 90 30 -75 93 -49 -69 75 -101 -16 68 -94 63 60 -70 105 4 -64 92 -76 -47 66 -113 13 57 -90 88 38 -60 115 -27 -47 86 -99 -24 54 -115 40 41 -80 107 12 -45 114 -55 -33 74 -116 1 38 -111 67 22 -65 119 -14 -28 108 -78 -11 56 -124 22 20 -102 88 2 -47 124 -36 -8 95 -99 9 37 -124 48 -1 -89 103 -19 -25 121 -57 12 76 -111 30 13 -120 67 -20 -66 113 -37 2 113 -74 31 54 -115 45 -13 -105 82 -40 -42 118 -55 23 98 -86 50 26 -115 61 -37 -88 92 -54 -13 113 -66 48 76 -92 64 -4 -107 71 -58 -62 93 -70 20 101 -72 69 49 -93 72 -32 -93 74 -76 -32 94 -76 48 84 -77 85 18 -92 81 -61 -75 79 -90 -2 86 -80 72 61 -75 97 -11 -81 79 -83 -50 72 -99 28 70 -78 91 36 -66 102 -43 -62 77 -102 -23 62 -103 55 55 -73 109 8 -57 101 -69 -45 65 -114 7 49 -96 81 35 -58 118 -21 -43 93 -94 -24 51 -120 34 34 -84 104 10 -44 121 -47 -25 80 -112 1 34 -118 59 18 -71 117 -11 -24 115 -73 -5 61 -121 22 15 -111 82 -3 -50 125 -34 -5 103 -90 14 38 -123 45 -5 -92 98 -24 -27 123 -54 15 83 -103 33 12 -120 64 -26 -72 108 -39 0 117 -71 36 58 -112 47 -13 -108 77 -45 -44 113 -55 26 102 -81 52 32 -113 60 -36 -90 88 -60 -16 109 -66 49 77 -89 68 1 -103 70 -60 -64 92 -74 15 98 -71 71 52 -91 77 -31 -93 75 -80 -37 89 -80 45 83 -76 89 24 -85 82 -57 -74 75 -93 -7 82 -82 71 61 -72 100 -9 -76 84 -82 -49 70 -102 24 70 -80 92 36 -65 106 -41 -63 77 -103 -22 61 -104 54 52 -73 110 10 -54 102 -68 -42 65 -115 5 48 -100 80 33 -61 118 -18 -40 92 -95 -22 52 -120 33 31 -88 102 11 -44 121 -47 -23 80 -109 1 34 -121 59 15 -73 116 -13 -26 115 -70 -4 61 -120 23 16 -110 80 -4 -51 124 -34 -4 101 -89 15 39 -124 44 -6 -93 97 -24 -26 124 -53 17 83 -103 30 14 -119 62 -26 -72 108 -39 -2 117 -71 36 57 -111 48 -12 -108 77 -45 -44 114 -55 26 99 -83 52 31 -114 60 -38 -87 87 -63 -15 111 -66 49 80 -88 67 -3 -106 68 -60 -66 92 -71 16 101 -74 70 49 -90 75 -31 -93 77 -78 -37 92 -78 44 83 -75 84 19 -89 81 -59 -75 73 -94 -3 84 -83 73 61 -75 98 -11 -79 80 -84 -51 72 -99 28 70 -77 94 35 -69 103 -44 -64 76 -102 -22 62 -100 58 54 -71 109 6 -57 100 -71 -44 65 -115 6 52 -97 83 35 -60 118 -21 -42 90 -96 -24 53 -119 36 34 -84 105 11 -45 117 -49 -27 77 -111 -2 35 -117 62 20 -66 119 -12 -27 111 -76 -9 60 -124 23 17 -107 86 0 -48 126 -35 -8 98 -95 7 37 -125 45 -3 -88 102 -19 -24 124 -58 11 77 -109 27 12 -119 65 -22 -64 113 -37 1 113 -74 30 52 -116 43 -12 -105 83 -39 -38 119 -52 25 96 -89 47 23 -116 58 -37 -84 92 -54 -9 114 -65 47 73 -96 59 -6 -109 68 -57 -58 99 -65 22 102 -75 64 45 -101 69 -35 -94 78 -74 -30 99 -73 49 82 -80 80 13 -94 77 -63 -72 80 -86 2 92 -77 75 60 -79 89 -19 -86 76 -83 -46 79 -91 34 80 -75 92 32 -76 92 -51 -70 75 -99 -17 71 -95 64 61 -70 105 3 -68 92 -76 -49 65 -109 15 61 -87 91 40 -60 115 -29 -55 82 -100 -25 54 -113 46 47 -78 108 13 -47 112 -58 -37 69 -115 1 41 -104 72 28 -60 121 -14 -31 103 -85 -19 52 -124 27 27 -96 97 7 -41 122 -41 -17 88 -103 3 34 -123 54 7 -77 111 -12 -24 120 -64 -1 67 -119 23 12 -114 76 -10 -55 123 -35 -2 107 -86 19 42 -124 43 -9 -96 94 -28 -27 124 -53 19 87 -99 35 14 -120 62 -31 -74 107 -41 -2 114 -68 37 61 -108 51 -13 -109 75 -49 -45 113 -55 24 103 -79 55 31 -111 62 -37 -92 87 -63 -17 109 -67 51 79 -88 67 0 -106 70 -61 -66 92 -70 16 100 -71 69 51 -93 76 -31 -93 74 -79 -37 92 -78 47 84 -76 85 19 -87 78 -61 -73 74 -93 -5 86 -79 72 61 -74 94 -14 -80 80 -85 -50 72 -99 30 75 -77 95 33 -70 98 -46 -66 74 -103 -20 65 -98 61 59 -70 108 6 -61 96 -73 -48 66 -114 10 55 -91 88 38 -60 116 -25 -49 86 -99 -25 54 -118 42 42 -79 108 12 -43 114 -55 -34 74 -116 0 37 -112 70 25 -62 121 -11 -31 105 -81 -17 55 -123 26 20 -101 91 6 -45 125 -39 -12 88 -102 3 35 -124 51 5 -81 110 -13 -21 120 -63 1 68 -117 24 13 -117 73 -10 -56 120 -34 0 110 -85 19 44 -123 45 -11 -100 91 -28 -30 123 -51 22 88 -99 37 16 -119 60 -29 -78 104 -43 -3 116 -68 41 63 -110 49 -12 -109 76 -47 -48 110 -56 26 101 -81 54 33 -110 62 -38 -89 86 -63 -17 111 -67 49 78 -89 67 0 -105 71 -61 -64 92 -70 16 101 -72 71 51 -93 74 -31 -95 76 -79 -37 92 -77 47 83 -76 86 18 -91 79 -61 -75 77 -92 -2 86 -79 74 62 -76 95 -15 -80 77 -84 -47 75 -97 31 75 -77 93 33 -73 95 -47 -69 72 -102 -17 69 -93 62 57 -68 108 3 -64 94 -76 -48 64 -113 12 59 -90 90 38 -60 115 -29 -50 84 -99 -27 54 -113 44 45 -75 108 14 -50 112 -57 -36 70 -116 0 38 -108 71 28 -60 122 -14 -32 102 -85 -18 53 -126 28 25 -95 95 10 -41 126 -42 -20 84 -106 2 33 -123 54 12 -76 112 -10 -24 116 -66 -2 65 -121 22 12 -112 79 -7 -53 123 -32 -2 103 -88 14 38 -126 42 -6 -96 97 -23 -28 125 -55 16 83 -105 30 13 -118 63 -27 -72 111 -39 1 117 -71 35 54 -116 46 -13 -107 80 -41 -40 116 -50 26 100 -87 49 23 -116 59 -36 -86 92 -55 -9 112 -65 49 73 -97 59 -7 -109 69 -56 -58 99 -65 22 102 -73 65 42 -100 67 -36 -93 79 -72 -28 102 -73 50 85 -80 79 11 -99 74 -63 -72 81 -81 6 93 -72 72 59 -83 84 -26 -88 74 -84 -44 81 -88 41 81 -73 91 30 -81 88 -53 -72 72 -98 -11 78 -86 70 61 -71 104 -5 -72 85 -83 -51 67 -104 21 68 -81 94 37 -63 106 -37 -61 76 -102 -24 59 -104 57 53 -71 111 10 -56 100 -69 -45 65 -115 7 50 -97 82 37 -58 119 -20 -45 90 -97 -24 54 -118 36 37 -84 107 14 -42 118 -53 -29 73 -113 0 37 -114 65 22 -65 122 -11 -29 109 -78 -14 56 -125 24 19 -103 90 4 -45 125 -36 -10 93 -102 4 34 -127 50 5 -81 110 -12 -22 121 -60 6 68 -118 22 11 -117 74 -12 -56 121 -32 -1 109 -85 19 43 -122 42 -11 -98 93 -27 -30 125 -50 19 87 -100 33 14 -120 61 -28 -73 108 -43 0 116 -68 38 59 -110 48 -12 -109 77 -45 -44 113 -55 27 100 -82 55 27 -114 59 -37 -89 87 -58 -13 112 -63 50 75 -93 63 -4 -110 70 -59 -61 96 -65 21 100 -76 69 44 -97 71 -35 -95 77 -74 -29 99 -71 48 85 -79 79 12 -98 73 -64 -73 81 -84 7 94 -74 76 58 -82 86 -25 -89 74 -85 -44 82 -88 37 81 -72 93 27 -81 88 -55 -74 75 -98 -11 77 -86 71 63 -70 104 -4 -73 85 -83 -50 68 -105 22 68 -82 94 39 -65 105 -39 -61 73 -103 -22 61 -103 56 53 -71 110 9 -54 99 -67 -48 66 -115 7 51 -96 85 37 -60 118 -22 -46 87 -97 -25 51 -117 38 39 -81 108 14 -45 114 -52 -31 72 -114 -2 40 -112 68 25 -63 123 -11 -31 106 -80 -15 53 -126 25 24 -97 93 8 -42 125 -39 -14 89 -106 1 31 -124 51 7 -76 114 -11 -22 119 -65 2 66 -120 22 12 -112 79 -6 -52 124 -31 -1 104 -88 14 39 -125 42 -8 -94 99 -21 -25 125 -54 17 82 -105 30 11 -121 65 -24 -68 111 -37 1 116 -73 33 53 -117 45 -14 -108 82 -39 -37 118 -51 26 95 -89 45 21 -118 58 -36 -84 96 -51 -7 117 -64 47 70 -100 54 -10 -112 69 -54 -54 104 -60 23 102 -77 63 38 -108 65 -38 -94 83 -68 -20 104 -67 52 82 -85 72 3 -103 71 -63 -68 87 -76 15 99 -72 72 54 -89 77 -32 -92 74 -80 -36 89 -79 45 84 -75 86 20 -90 80 -61 -75 75 -90 -1 87 -81 72 63 -75 95 -16 -83 78 -85 -47 75 -94 34 78 -74 95 35 -74 95 -51 -70 72 -101 -16 72 -92 66 62 -72 106 0 -68 90 -80 -51 65 -109 17 63 -84 92 38 -63 110 -35 -57 79 -105 -25 58 -108 50 50 -73 111 13 -54 104 -67 -42 66 -115 4 47 -99 80 34 -59 119 -19 -42 92 -95 -22 51 -121 36 35 -86 104 13 -45 119 -51 -28 75 -113 0 35 -116 63 20 -64 121 -11 -27 110 -80 -13 54 -124 26 20 -102 90 4 -42 124 -38 -11 91 -103 2 33 -125 50 7 -80 111 -10 -22 120 -63 3 68 -118 22 12 -115 75 -7 -53 125 -33 -3 107 -88 16 41 -126 42 -8 -93 98 -26 -24 123 -52 16 80 -106 30 13 -121 63 -24 -68 111 -37 0 113 -72 33 52 -116 44 -12 -108 82 -38 -36 120 -51 26 97 -89 45 18 -118 58 -36 -85 97 -48 -6 117 -64 47 69 -102 56 -10 -111 72 -54 -53 106 -60 26 102 -76 63 36 -108 64 -38 -93 83 -67 -19 107 -66 52 80 -86 69 3 -103 70 -62 -67 89 -72 16 100 -72 72 52 -93 75 -31 -93 76 -78 -36 94 -78 47 85 -77 84 18 -93 75 -62 -73 76 -89 1 88 -76 73 61 -80 90 -18 -87 76 -86 -47 77 -93 38 80 -74 93 31 -78 91 -54 -72 71 -98 -14 76 -86 70 63 -70 105 -4 -73 84 -84 -52 65 -105 21 69 -81 94 38 -64 104 -40 -62 76 -102 -22 60 -101 56 56 -70 110 7 -57 99 -70 -48 63 -115 9 52 -91 91 37 -61 118 -25 -47 86 -101 -27 51 -116 42 42 -76 109 13 -45 112 -58 -36 69 -117 1 41 -108 73 28 -61 122 -14 -33 100 -88 -21 51 -125 29 28 -93 100 10 -43 124 -44 -23 82 -111 0 34 -120 58 15 -70 118 -11 -24 112 -72 -8 58 -121 24 16 -108 87 1 -46 127 -35 -7 94 -98 8 34 -126 48 0 -84 106 -15 -20 123 -58 8 71 -116 23 11 -116 72 -13 -57 121 -31 2 110 -84 21 43 -124 40 -11 -98 93 -27 -27 125 -53 18 87 -103 33 13 -123 61 -29 -72 110 -38 0 116 -69 35 58 -115 44 -16 -108 80 -41 -39 117 -51 27 99 -87 47 24 -119 59 -37 -84 96 -50 -6 116 -63 48 69 -100 55 -10 -111 70 -54 -54 106 -61 25 103 -77 60 36 -108 62 -39 -93 81 -65 -20 107 -66 52 81 -86 70 1 -106 70 -63 -66 93 -72 18 102 -71 70 51 -93 72 -33 -95 75 -78 -33 97 -74 49 85 -76 82 14 -94 75 -62 -76 78 -86 5 94 -76 77 62 -81 87 -22 -88 74 -84 -46 80 -90 40 81 -74 91 28 -81 88 -57 -74 73 -96 -10 77 -85 71 64 -69 100 -9 -78 79 -86 -51 70 -102 27 71 -77 95 36 -66 100 -43 -67 73 -105 -21 65 -98 60 60 -70 107 5 -60 94 -76 -50 62 -113 13 59 -87 90 40 -59 113 -30 -54 83 -103 -24 54 -109 48 49 -73 111 14 -52 106 -64 -41 66 -118 3 47 -100 82 33 -58 121 -16 -40 93 -95 -28 50 -120 35 34 -84 105 13 -44 120 -52 -29 73 -115 -3 36 -115 66 23 -63 120 -11 -28 106 -83 -14 55 -125 25 24 -99 96 9 -42 126 -41 -16 88 -107 2 34 -124 53 11 -75 115 -10 -22 118 -67 -4 62 -123 21 13 -110 80 -5 -49 126 -34 -6 101 -96 9 35 -127 43 -1 -89 105 -18 -22 124 -57 10 72 -113 25 10 -120 71 -15 -60 119 -32 1 111 -82 22 45 -124 40 -12 -98 91 -29 -28 126 -51 21 88 -101 33 13 -123 61 -29 -72 109 -40 1 118 -70 35 57 -115 44 -17 -108 80 -42 -40 117 -52 25 96 -88 48 23 -119 57 -38 -85 96 -49 -6 117 -65 45 71 -102 55 -13 -112 68 -55 -53 106 -58 26 104 -77 60 37 -111 61 -39 -93 84 -64 -17 112 -64 52 80 -88 69 -2 -106 67 -62 -65 92 -69 18 102 -73 70 48 -97 70 -36 -97 75 -76 -31 97 -73 51 86 -80 80 12 -96 72 -63 -74 81 -81 9 97 -72 74 60 -84 82 -27 -91 73 -83 -42 87 -83 42 83 -73 91 23 -87 80 -59 -74 75 -93 -6 84 -78 74 61 -75 95 -15 -83 75 -87 -50 73 -94 33 78 -75 96 34 -74 94 -52 -71 70 -102 -16 74 -91 68 61 -68 105 0 -68 86 -80 -52 66 -107 21 67 -82 94 40 -63 107 -39 -62 73 -104 -25 60 -103 57 55 -70 111 8 -57 96 -72 -50 64 -116 9 54 -92 88 39 -60 119 -26 -50 82 -100 -28 53 -114 42 47 -76 108 15 -48 110 -60 -39 67 -117 1 43 -104 76 33 -59 120 -16 -39 95 -91 -24 51 -124 31 33 -86 104 13 -42 118 -50 -29 76 -114 -1 33 -115 66 23 -64 120 -10 -27 108 -80 -15 52 -124 24 22 -96 97 8 -42 126 -38 -16 88 -108 0 32 -123 55 10 -73 115 -9 -21 118 -69 -4 58 -123 23 15 -109 83 -2 -47 124 -33 -5 99 -97 9 33 -126 46 -1 -87 106 -14 -21 122 -58 7 73 -117 23 10 -119 72 -12 -56 122 -31 2 108 -84 19 43 -125 41 -10 -98 95 -24 -25 126 -51 18 84 -104 30 10 -122 61 -25 -67 112 -36 1 114 -72 30 52 -120 42 -14 -104 82 -36 -36 123 -49 25 94 -91 41 17 -123 57 -35 -80 103 -46 -3 118 -67 40 64 -106 48 -15 -112 75 -47 -47 115 -54 28 102 -81 52 27 -114 58 -39 -89 90 -55 -10 115 -63 50 74 -97 57 -8 -112 69 -57 -58 103 -60 25 105 -75 64 38 -104 63 -38 -94 80 -68 -21 108 -65 53 80 -86 69 1 -106 70 -63 -67 90 -69 16 102 -71 70 51 -94 74 -36 -96 73 -76 -32 96 -74 49 86 -76 81 11 -98 72 -65 -75 80 -83 7 95 -74 77 58 -83 84 -29 -92 74 -85 -43 85 -83 45 85 -73 91 23 -87 83 -60 -76 73 -95 -5 86 -78 76 61 -74 93 -15 -82 75 -87 -50 75 -94 35 80 -73 93 33 -75 91 -53 -73 71 -100 -14 76 -88 68 62 -70 105 -5 -74 82 -85 -52 68 -105 25 69 -79 94 37 -66 102 -43 -64 74 -105 -21 64 -97 62 60 -68 111 6 -63 93 -79 -51 63 -112 13 58 -84 91 38 -59 110 -30 -55 78 -103 -27 55 -108 52 55 -72 111 11 -53 104 -68 -46 64 -116 5 52 -96 84 36 -55 118 -23 -45 88 -98 -26 49 -117 40 42 -78 111 15 -46 114 -58 -35 68 -118 -3 40 -107 75 30 -58 124 -14 -35 96 -91 -22 50 -125 29 32 -87 104 15 -42 122 -47 -28 75 -115 -4 33 -116 64 21 -63 123 -9 -26 107 -79 -17 54 -126 24 21 -97 95 9 -42 127 -39 -18 87 -108 0 31 -123 56 12 -72 116 -9 -23 117 -69 -6 59 -126 20 15 -107 84 3 -46 127 -34 -7 95 -99 4 34 -128 47 1 -85 110 -12 -20 123 -62 4 69 -118 21 11 -115 74 -9 -54 123 -33 -3 104 -88 16 36 -127 42 -9 -92 99 -20 -23 126 -52 15 80 -108 25 9 -122 66 -21 -62 119 -32 2 113 -77 26 47 -121 41 -14 -102 89 -29 -30 124 -52 21 89 -100 34 12 -121 59 -28 -72 109 -38 1 118 -71 36 55 -115 43 -15 -109 82 -40 -36 118 -50 27 97 -90 42 20 -121 57 -36 -81 98 -45 0 119 -67 45 66 -106 50 -12 -112 73 -47 -45 113 -54 27 102 -83 53 28 -115 58 -40 -89 90 -55 -9 116 -61 48 72 -98 56 -8 -109 67 -55 -58 103 -59 24 105 -75 61 36 -110 63 -41 -94 84 -64 -18 109 -66 52 80 -87 67 -2 -106 68 -63 -65 92 -68 20 105 -72 71 46 -98 68 -36 -96 74 -75 -28 103 -69 51 84 -82 80 8 -101 70 -65 -71 85 -79 12 98 -70 73 56 -88 78 -31 -94 73 -80 -37 91 -76 46 87 -73 86 18 -93 76 -63 -74 78 -86 3 90 -74 77 59 -81 86 -24 -90 74 -84 -43 84 -87 44 85 -72 91 26 -83 82 -58 -76 72 -93 -6 86 -81 76 64 -74 97 -14 -84 76 -88 -50 74 -94 35 79 -73 95 33 -75 91 -52 -73 72 -100 -15 77 -85 69 65 -70 103 -8 -75 82 -85 -54 69 -104 26 72 -78 96 38 -67 98 -46 -69 73 -104 -22 67 -95 65 63 -67 109 3 -65 91 -82 -52 63 -111 16 65 -84 93 42 -61 110 -37 -62 75 -103 -25 61 -105 53 55 -68 110 11 -57 98 -73 -48 63 -116 9 53 -90 88 40 -56 117 -28 -52 81 -101 -27 53 -111 47 48 -73 112 15 -50 107 -64 -44 64 -120 2 47 -98 82 35 -58 118 -19 -43 89 -98 -24 50 -119 39 41 -79 108 15 -45 114 -59 -34 69 -118 -2 41 -106 75 28 -58 123 -14 -38 96 -89 -23 48 -125 31 33 -86 103 14 -42 120 -49 -29 75 -115 -2 34 -116 66 26 -62 122 -10 -29 108 -83 -19 51 -125 25 25 -95 98 10 -41 124 -41 -20 81 -110 -1 30 -121 59 15 -69 121 -9 -23 114 -76 -9 55 -125 22 19 -102 90 4 -43 127 -36 -11 91 -104 2 30 -127 50 7 -76 116 -9 -21 120 -67 -3 64 -123 21 13 -111 81 -2 -47 127 -32 -7 98 -96 6 33 -129 45 0 -85 110 -14 -22 123 -60 4 69 -117 21 10 -115 75 -9 -52 126 -30 -1 107 -88 12 37 -128 43 -7 -92 102 -18 -23 126 -54 14 78 -111 25 9 -122 69 -17 -58 120 -32 3 110 -79 23 44 -127 43 -11 -99 95 -23 -26 125 -51 19 84 -105 29 11 -122 63 -25 -68 115 -36 4 114 -74 29 49 -121 42 -14 -105 84 -32 -30 126 -49 22 88 -100 35 14 -123 58 -31 -74 107 -40 2 119 -70 36 57 -114 43 -14 -110 79 -40 -37 118 -50 26 97 -92 44 21 -121 56 -37 -84 100 -45 0 119 -65 44 63 -107 49 -13 -112 74 -48 -46 112 -52 29 101 -83 49 26 -117 57 -38 -86 94 -54 -8 118 -63 48 71 -100 55 -12 -113 70 -54 -52 109 -57 28 104 -77 57 33 -111 59 -41 -92 85 -58 -14 112 -64 52 77 -92 61 -6 -110 69 -58 -60 99 -62 23 104 -70 64 39 -105 63 -42 -94 79 -67 -20 109 -65 52 82 -86 71 -3 -108 68 -63 -66 95 -69 20 105 -72 68 45 -100 68 -39 -95 73 -75 -27 104 -69 54 85 -82 75 7 -105 71 -66 -70 89 -74 16 101 -72 75 54 -92 74 -35 -94 73 -78 -33 96 -71 50 89 -77 81 11 -99 72 -65 -74 81 -82 9 95 -72 75 59 -85 80 -33 -93 70 -83 -39 89 -77 48 87 -74 86 20 -92 75 -63 -76 78 -89 2 92 -74 76 62 -78 88 -23 -88 72 -86 -46 84 -85 41 86 -71 93 25 -86 81 -61 -77 75 -93 -5 88 -74 76 65 -73 93 -16 -86 75 -88 -48 76 -92 40 82 -71 96 31 -79 87 -56 -74 72 -97 -11 79 -83 74 64 -72 101 -10 -81 78 -86 -50 72 -98 31 75 -74 95 35 -75 92 -51 -71 69 -102 -17 73 -87 70 64 -68 106 -4 -74 82 -85 -54 67 -104 25 72 -76 96 39 -68 99 -46 -69 73 -103 -23 68 -93 66 64 -67 108 2 -71 86 -83 -53 66 -108 20 68 -81 95 39 -61 106 -41 -64 74 -104 -25 64 -98 60 59 -66 110 7 -60 93 -77 -52 61 -111 16 61 -85 94 41 -60 111 -34 -60 76 -104 -28 56 -107 54 55 -68 113 11 -56 98 -75 -51 64 -116 9 56 -90 90 39 -57 115 -30 -54 79 -103 -29 55 -110 48 50 -71 113 14 -51 104 -68 -46 62 -119 4 50 -94 85 40 -56 120 -24 -48 85 -100 -27 52 -117 43 45 -74 113 15 -46 111 -64 -40 66 -119 0 44 -99 82 35 -55 122 -19 -42 89 -97 -27 50 -120 38 41 -77 110 17 -44 114 -57 -37 66 -118 -3 39 -106 75 32 -59 124 -14 -37 96 -94 -26 50 -125 34 35 -84 106 16 -42 118 -53 -32 71 -117 -3 37 -110 71 28 -58 123 -11 -33 101 -90 -20 50 -124 30 30 -89 103 16 -41 122 -47 -28 75 -115 -4 35 -117 65 24 -62 125 -11 -30 106 -84 -20 51 -127 26 26 -93 98 13 -40 126 -43 -21 81 -112 -1 32 -121 60 19 -66 123 -8 -26 111 -79 -14 51 -126 23 20 -97 95 9 -40 126 -40 -16 84 -106 -3 31 -124 58 15 -70 119 -9 -22 114 -74 -10 54 -127 21 17 -102 91 6 -41 128 -34 -12 88 -105 1 31 -125 49 8 -75 115 -8 -21 116 -68 -7 59 -125 20 12 -107 86 3 -45 129 -34 -9 91 -100 4 32 -128 49 4 -79 115 -10 -20 121 -65 -1 64 -122 19 12 -113 79 -2 -47 128 -31 -3 99 -96 5 35 -128 45 2 -84 110 -14 -20 124 -62 3 66 -119 20 9 -116 78 -4 -50 126 -30 0 102 -91 11 36 -130 42 -4 -88 105 -16 -21 125 -58 7 71 -115 24 7 -117 73 -11 -53 124 -30 0 109 -88 14 35 -128 42 -7 -91 100 -16 -21 127 -55 11 74 -114 21 10 -121 68 -17 -58 122 -31 3 112 -83 18 40 -126 40 -10 -97 96 -21 -22 126 -50 15 79 -110 29 10 -123 65 -17 -62 119 -31 3 113 -78 22 42 -124 39 -13 -99 93 -25 -26 126 -51 20 85 -106 29 9 -124 63 -22 -65 116 -32 4 115 -75 25 45 -124 41 -14 -102 89 -28 -27 124 -51 18 88 -102 31 11 -125 61 -26 -68 112 -35 4 118 -73 30 51 -120 41 -16 -105 87 -32 -29 125 -48 23 91 -99 34 12 -123 58 -29 -72 110 -38 3 118 -69 34 54 -117 42 -17 -108 82 -36 -33 123 -49 27 92 -93 38 15 -123 57 -32 -76 107 -40 3 120 -68 37 58 -115 45 -16 -108 79 -39 -37 123 -47 24 98 -90 41 17 -122 55 -33 -78 104 -40 1 120 -65 39 60 -113 45 -17 -111 77 -43 -41 118 -49 28 100 -89 45 18 -121 56 -37 -84 99 -46 -1 119 -66 41 61 -109 47 -16 -112 73 -46 -43 116 -50 28 99 -86 45 21 -118 56 -38 -84 96 -47 -3 119 -62 45 67 -106 51 -16 -114 73 -49 -46 115 -52 28 103 -82 52 26 -118 56 -41 -88 94 -51 -5 119 -61 48 69 -104 51 -13 -113 71 -52 -49 112 -54 28 107 -81 54 28 -115 55 -40 -89 90 -54 -8 118 -64 48 74 -98 55 -11 -114 70 -54 -53 108 -55 29 105 -78 57 30 -115 58 -42 -91 89 -58 -11 116 -62 49 75 -97 56 -10 -113 66 -55 -55 106 -54 29 105 -76 58 33 -112 61 -44 -92 85 -59 -10 113 -62 51 76 -95 60 -8 -114 68 -57 -57 104 -60 26 106 -74 61 37 -110 60 -39 -94 83 -61 -13 113 -61 52 77 -92 61 -7 -110 67 -60 -58 100 -62 25 108 -75 64 38 -109 60 -40 -94 81 -64 -14 111 -62 53 79 -89 63 -6 -111 67 -61 -61 99 -64 25 106 -73 65 40 -106 62 -40 -96 79 -68 -18 109 -62 55 82 -88 65 -4 -109 67 -62 -65 97 -66 26 104 -70 66 42 -102 64 -41 -97 79 -67 -20 107 -66 53 83 -86 68 -1 -108 66 -64 -66 95 -66 21 106 -71 71 46 -100 65 -40 -98 76 -71 -22 107 -65 55 85 -83 71 0 -108 65 -62 -69 92 -70 20 107 -70 70 44 -100 67 -39 -97 75 -73 -24 104 -65 53 86 -82 71 1 -107 65 -64 -68 90 -70 19 104 -70 73 47 -96 69 -37 -98 75 -73 -26 104 -65 54 85 -82 73 2 -105 68 -64 -68 89 -74 18 104 -69 70 49 -96 69 -36 -96 73 -75 -27 102 -67 55 85 -81 77 5 -104 67 -63 -70 86 -74 18 104 -70 72 53 -93 71 -36 -97 73 -76 -30 100 -70 52 84 -78 78 7 -104 69 -66 -72 87 -76 16 105 -70 73 51 -94 72 -35 -97 73 -76 -31 101 -69 54 88 -77 78 6 -104 69 -63 -72 86 -78 12 100 -70 75 51 -92 74 -36 -97 73 -77 -33 97 -71 53 87 -76 80 8 -100 69 -68 -74 84 -78 13 104 -68 75 54 -92 73 -34 -97 72 -77 -32 97 -70 50 87 -75 80 10 -101 71 -65 -73 82 -78 12 101 -70 74 54 -91 74 -34 -98 73 -81 -34 96 -71 52 88 -78 80 11 -100 71 -65 -74 84 -80 11 99 -69 77 55 -89 76 -32 -96 71 -80 -34 93 -73 52 88 -74 81 11 -99 71 -65 -74 81 -79 11 100 -71 75 56 -89 76 -34 -98 73 -81 -36 95 -74 49 87 -75 82 12 -99 71 -65 -73 81 -82 10 99 -71 75 57 -87 79 -32 -96 72 -80 -36 95 -73 52 89 -74 84 13 -98 72 -66 -75 81 -81 8 97 -70 75 58 -87 79 -33 -95 72 -81 -36 94 -77 51 89 -76 85 12 -97 71 -66 -77 82 -80 10 100 -69 75 57 -88 78 -32 -96 72 -82 -38 94 -73 52 87 -74 82 14 -97 71 -65 -75 80 -83 11 102 -69 75 58 -86 77 -31 -94 70 -82 -36 95 -72 50 88 -73 83 13 -99 70 -65 -76 79 -83 11 99 -71 75 56 -86 75 -31 -98 73 -81 -36 94 -75 52 88 -73 81 12 -99 71 -65 -76 80 -81 9 101 -69 76 58 -86 76 -34 -95 72 -80 -35 93 -74 51 88 -75 84 12 -98 71 -66 -75 80 -82 10 99 -69 77 54 -86 76 -31 -95 70 -81 -36 95 -74 52 88 -76 82 12 -98 72 -66 -74 80 -80 11 98 -69 75 58 -89 76 -34 -95 70 -82 -36 94 -74 50 88 -77 84 14 -99 72 -66 -74 82 -81 11 99 -69 77 59 -88 79 -32 -97 71 -82 -33 95 -74 52 89 -74 81 13 -98 69 -66 -74 81 -79 12 99 -70 77 56 -89 76 -34 -97 72 -79 -35 96 -73 50 89 -75 82 9 -99 68 -65 -75 82 -79 13 101 -68 76 56 -89 76 -34 -96 73 -79 -34 95 -71 52 87 -76 81 10 -100 69 -68 -73 83 -81 13 102 -68 75 55 -91 75 -34 -95 72 -78 -34 98 -72 51 89 -79 79 9 -103 71 -67 -72 83 -78 14 101 -70 76 56 -90 75 -38 -97 72 -79 -32 100 -71 52 87 -76 79 9 -101 68 -64 -72 86 -76 16 102 -68 74 53 -90 72 -38 -100 72 -77 -31 100 -69 54 87 -79 77 7 -103 68 -65 -72 86 -75 15 103 -69 73 51 -95 73 -36 -99 73 -78 -29 100 -68 52 88 -78 79 5 -105 68 -66 -72 89 -73 19 104 -69 74 49 -95 71 -36 -99 73 -76 -28 102 -68 56 87 -82 75 5 -105 67 -66 -69 88 -74 19 104 -68 72 50 -96 68 -39 -98 75 -74 -28 105 -67 54 86 -83 73 2 -106 66 -65 -70 91 -69 19 105 -69 71 48 -100 67 -39 -99 75 -72 -23 106 -65 55 86 -82 72 0 -106 64 -64 -66 93 -68 21 104 -70 71 45 -100 65 -39 -96 76 -71 -21 108 -64 55 83 -84 68 -2 -109 66 -65 -66 94 -66 24 108 -71 68 45 -102 63 -40 -98 78 -70 -21 109 -64 53 82 -87 65 -5 -110 65 -64 -63 95 -65 22 109 -71 68 43 -105 62 -41 -96 78 -68 -17 109 -64 53 81 -89 65 -6 -111 64 -62 -63 98 -63 26 105 -72 65 39 -106 59 -42 -98 80 -65 -15 110 -62 55 80 -91 62 -5 -113 68 -58 -60 100 -59 28 107 -72 64 38 -109 59 -43 -96 82 -63 -12 114 -63 53 78 -94 59 -8 -113 67 -58 -57 104 -56 29 107 -73 60 34 -111 58 -43 -94 85 -60 -10 116 -61 52 76 -95 59 -12 -114 66 -58 -53 108 -56 30 107 -76 60 33 -113 56 -44 -91 88 -56 -10 117 -61 49 74 -98 55 -12 -115 68 -55 -50 110 -56 27 105 -79 55 29 -116 56 -42 -93 89 -54 -6 117 -60 47 74 -102 52 -16 -115 69 -53 -48 112 -53 28 105 -80 53 25 -116 54 -40 -87 93 -51 -4 119 -61 48 67 -104 52 -15 -116 70 -50 -46 116 -51 30 103 -81 51 24 -121 54 -40 -86 99 -47 -2 119 -63 44 67 -108 47 -15 -113 74 -45 -44 116 -51 32 102 -84 46 20 -120 55 -38 -84 98 -45 0 120 -63 42 63 -110 46 -19 -113 75 -43 -42 118 -48 30 100 -91 42 18 -122 55 -36 -81 104 -41 3 120 -65 38 60 -114 43 -17 -111 78 -41 -37 123 -47 27 96 -94 40 17 -122 54 -34 -77 106 -38 2 121 -67 37 56 -118 42 -16 -107 81 -34 -34 124 -48 28 92 -97 34 15 -125 55 -30 -75 110 -37 4 120 -73 33 51 -120 42 -14 -107 86 -34 -31 127 -49 25 90 -98 33 10 -124 59 -30 -70 112 -34 6 118 -73 27 47 -125 39 -14 -104 88 -29 -25 127 -47 22 86 -105 28 11 -124 60 -23 -67 117 -33 5 114 -74 24 43 -125 39 -15 -103 92 -23 -24 128 -49 21 83 -108 27 10 -124 64 -22 -60 120 -31 5 114 -81 19 41 -127 40 -13 -96 96 -20 -20 128 -52 16 79 -111 23 7 -121 66 -17 -59 123 -28 4 111 -85 16 35 -128 39 -9 -94 100 -18 -20 127 -53 13 73 -116 21 9 -118 71 -11 -53 124 -29 1 109 -90 12 35 -130 41 -6 -89 104 -14 -19 127 -56 6 67 -119 20 8 -119 74 -6 -51 126 -29 -1 103 -95 6 32 -130 41 -2 -85 110 -11 -18 126 -61 2 68 -123 18 8 -113 79 -3 -47 130 -30 -4 98 -97 4 30 -130 47 1 -80 113 -9 -16 121 -65 -2 61 -125 19 11 -111 84 2 -42 130 -32 -7 94 -103 2 29 -127 48 5 -76 118 -7 -20 120 -70 -8 56 -126 19 13 -106 89 5 -40 128 -33 -12 90 -107 -1 29 -126 54 13 -70 120 -6 -20 117 -73 -12 55 -128 20 18 -100 93 9 -40 129 -35 -15 82 -109 -4 30 -124 59 17 -68 123 -6 -24 111 -79 -14 50 -129 21 23 -96 98 14 -40 126 -40 -22 79 -116 -5 31 -119 64 22 -62 124 -6 -27 106 -85 -20 50 -126 26 25 -89 103 15 -39 124 -47 -26 73 -118 -5 35 -114 69 28 -60 125 -10 -31 102 -90 -25 48 -127 30 32 -84 108 17 -39 120 -52 -32 69 -119 -4 35 -111 76 32 -56 124 -14 -35 95 -95 -28 46 -124 34 35 -80 110 16 -42 118 -55 -36 66 -120 -3 42 -105 79 35 -55 124 -17 -41 90 -96 -29 47 -122 39 42 -75 113 19 -45 111 -62 -42 63 -119 -1 44 -99 83 38 -53 119 -22 -49 86 -102 -30 50 -117 43 47 -72 115 16 -48 106 -69 -46 62 -120 3 48 -93 88 42 -55 120 -27 -49 82 -104 -32 50 -112 50 52 -69 115 16 -52 102 -72 -50 59 -118 8 55 -88 90 43 -56 116 -29 -55 75 -107 -30 55 -106 52 56 -69 116 10 -57 95 -74 -51 62 -115 11 60 -84 93 43 -58 110 -35 -62 72 -107 -28 59 -102 60 59 -65 112 6 -62 91 -80 -56 61 -113 14 66 -81 97 42 -61 107 -41 -66 71 -107 -25 64 -96 64 64 -65 111 4 -68 87 -82 -54 62 -109 22 69 -75 99 40 -65 101 -45 -69 69 -106 -19 68 -91 67 66 -68 108 0 -74 82 -85 -54 66 -104 24 74 -73 98 38 -68 97 -51 -74 68 -104 -18 72 -87 73 66 -67 104 -6 -77 78 -88 -56 68 -99 32 79 -70 99 35 -73 89 -56 -74 68 -100 -14 81 -83 75 66 -69 98 -13 -82 75 -88 -53 72 -94 37 84 -71 97 30 -79 86 -59 -78 68 -99 -7 85 -79 77 67 -72 96 -19 -87 72 -90 -48 76 -89 42 85 -70 95 26 -84 81 -63 -79 70 -97 -4 89 -76 78 64 -74 90 -23 -92 71 -87 -45 84 -83 45 88 -70 92 22 -89 76 -63 -77 76 -88 3 95 -71 77 62 -80 83 -27 -95 70 -88 -41 89 -79 48 88 -73 89 17 -95 72 -66 -75 78 -85 10 99 -68 80 59 -86 77 -32 -97 71 -83 -36 93 -74 50 90 -75 84 10 -98 71 -66 -76 81 -80 13 100 -70 77 56 -92 75 -34 -97 72 -80 -31 99 -69 54 88 -78 78 7 -103 66 -66 -73 86 -75 19 104 -67 73 50 -97 70 -39 -99 72 -76 -26 104 -65 55 86 -81 72 2 -108 64 -65 -69 93 -70 21 107 -69 71 45 -102 65 -40 -98 76 -69 -22 109 -64 56 84 -87 68 -3 -110 64 -64 -63 96 -61 26 108 -72 67 40 -106 59 -42 -96 80 -65 -16 112 -61 54 81 -91 62 -7 -112 65 -58 -58 102 -58 27 106 -75 60 34 -111 58 -43 -95 82 -59 -12 114 -61 52 76 -96 56 -9 -114 68 -55 -53 106 -56 30 105 -77 55 30 -116 55 -41 -92 89 -54 -7 119 -60 50 71 -102 52 -14 -114 69 -52 -48 112 -53 28 106 -80 52 25 -120 53 -40 -86 95 -49 -4 122 -63 47 65 -107 47 -16 -113 71 -47 -44 118 -49 29 100 -87 47 20 -121 56 -39 -85 99 -44 2 121 -66 43 59 -111 43 -17 -113 77 -43 -37 119 -48 27 99 -91 40 17 -123 54 -37 -79 105 -39 2 119 -67 36 56 -118 42 -17 -110 82 -39 -34 124 -47 28 93 -95 35 13 -125 58 -31 -73 109 -38 3 119 -68 34 52 -120 40 -17 -108 84 -34 -29 126 -47 25 89 -100 32 9 -127 58 -27 -68 113 -33 2 118 -74 27 45 -125 40 -15 -104 91 -25 -24 126 -48 21 85 -107 24 8 -126 60 -20 -64 119 -31 4 113 -79 21 41 -124 38 -14 -99 96 -22 -23 128 -53 16 78 -113 24 7 -124 67 -15 -58 123 -30 2 113 -82 17 38 -126 38 -8 -93 102 -19 -20 128 -54 12 76 -117 22 7 -120 71 -11 -54 125 -29 2 106 -90 11 35 -131 41 -4 -88 105 -15 -19 128 -56 5 67 -119 19 7 -116 76 -5 -49 129 -30 -1 101 -93 7 32 -130 44 -1 -82 111 -11 -17 123 -61 1 63 -123 18 9 -114 81 0 -45 129 -30 -3 97 -101 3 30 -129 45 3 -78 114 -8 -20 121 -66 -5 59 -127 18 13 -108 86 4 -42 131 -32 -9 91 -104 0 29 -126 52 8 -73 118 -7 -21 118 -73 -10 54 -128 18 15 -104 92 7 -40 129 -36 -13 87 -108 -3 28 -124 56 15 -68 121 -6 -21 115 -75 -14 52 -130 22 21 -101 93 13 -39 128 -40 -19 82 -113 -3 30 -122 59 18 -65 124 -5 -24 108 -82 -20 49 -128 23 25 -94 102 15 -38 127 -42 -25 75 -114 -5 33 -118 67 26 -62 123 -7 -29 105 -85 -22 46 -129 26 27 -87 105 16 -40 122 -47 -31 72 -116 -6 33 -112 69 28 -58 126 -12 -33 99 -91 -25 48 -125 31 34 -82 110 16 -42 118 -55 -35 69 -122 -4 40 -107 76 34 -55 124 -15 -37 92 -97 -28 48 -122 36 38 -79 112 17 -43 115 -60 -39 66 -120 -2 43 -104 82 36 -56 122 -18 -44 88 -97 -30 48 -118 41 45 -73 112 18 -45 109 -64 -45 64 -121 -1 45 -98 87 41 -56 120 -20 -49 84 -102 -29 49 -115 46 49 -71 114 13 -50 105 -68 -47 60 -118 5 52 -92 91 43 -54 117 -27 -53 78 -106 -29 54 -107 52 52 -66 114 13 -54 98 -75 -51 61 -116 10 57 -87 94 43 -58 111 -32 -59 74 -105 -29 58 -106 57 58 -67 113 10 -60 93 -78 -52 62 -113 14 61 -81 95 41 -60 110 -38 -64 72 -108 -26 62 -99 62 63 -65 113 4 -62 87 -82 -55 61 -109 19 69 -79 98 41 -62 104 -43 -68 72 -106 -23 64 -95 64 63 -66 111 0 -71 84 -85 -54 63 -105 25 73 -74 99 40 -68 99 -49 -72 69 -105 -21 71 -89 71 65 -66 106 -3 -75 79 -88 -56 67 -103 29 79 -73 97 37 -72 93 -53 -75 67 -103 -15 77 -84 74 67 -68 101 -9 -79 77 -90 -53 70 -95 34 83 -71 97 33 -76 87 -57 -77 69 -100 -10 82 -80 75 66 -70 97 -14 -85 75 -88 -52 77 -90 38 84 -70 96 31 -80 83 -62 -75 71 -97 -4 87 -74 78 66 -75 93 -20 -89 70 -87 -48 80 -84 43 87 -70 94 27 -86 79 -63 -75 73 -91 0 93 -72 77 63 -79 86 -26 -93 72 -87 -43 84 -80 46 88 -70 87 20 -93 75 -66 -79 75 -87 7 96 -70 76 62 -83 83 -27 -96 71 -83 -39 93 -76 50 91 -75 85 14 -97 71 -66 -76 79 -80 9 100 -67 77 58 -88 76 -32 -98 69 -81 -33 96 -71 52 88 -76 81 10 -101 67 -68 -74 84 -76 15 103 -69 76 57 -95 71 -37 -100 72 -77 -31 100 -69 55 85 -80 76 1 -105 65 -67 -71 88 -72 21 105 -69 72 48 -100 67 -39 -99 74 -73 -24 106 -66 54 85 -85 69 0 -108 66 -64 -67 95 -68 24 107 -70 68 43 -104 63 -41 -98 77 -68 -18 109 -64 56 83 -87 63 -5 -113 65 -61 -62 98 -59 27 107 -71 63 38 -110 61 -44 -95 81 -63 -15 116 -60 54 80 -95 59 -11 -115 67 -58 -58 106 -57 28 107 -75 58 34 -111 56 -43 -93 87 -58 -9 117 -60 51 73 -98 55 -13 -111 67 -53 -53 109 -53 29 108 -80 56 28 -115 55 -41 -88 92 -52 -4 118 -63 47 70 -105 51 -16 -116 70 -51 -46 115 -51 30 102 -83 51 23 -120 55 -40 -87 96 -47 0 122 -62 44 62 -109 46 -18 -113 74 -46 -41 117 -49 28 101 -88 44 18 -123 56 -38 -81 103 -40 0 119 -64 39 59 -113 42 -17 -111 78 -40 -37 123 -45 28 95 -92 37 15 -124 58 -34 -77 109 -38 3 119 -67 34 53 -120 41 -17 -109 84 -35 -31 127 -49 26 94 -99 32 13 -126 59 -29 -71 113 -34 6 119 -72 29 48 -124 39 -15 -105 87 -31 -28 128 -47 23 88 -104 28 9 -126 60 -24 -64 117 -31 6 118 -77 26 44 -127 39 -14 -102 93 -24 -24 127 -49 19 81 -108 26 8 -126 64 -20 -62 120 -33 5 113 -81 20 39 -126 38 -10 -97 97 -18 -20 127 -52 13 77 -112 22 7 -122 67 -15 -56 124 -28 4 111 -89 14 36 -130 41 -9 -92 102 -14 -18 127 -55 8 72 -116 21 7 -119 71 -9 -51 128 -28 -1 105 -90 10 33 -130 42 -4 -85 109 -11 -19 124 -59 4 67 -120 19 10 -115 80 -7 -46 127 -29 -4 101 -97 4 31 -130 44 2 -81 113 -11 -17 122 -64 -1 62 -124 18 10 -110 84 2 -44 130 -31 -8 95 -101 2 28 -130 48 6 -75 117 -10 -21 120 -69 -5 55 -126 21 15 -107 87 5 -41 129 -33 -12 88 -106 -1 28 -127 54 11 -70 120 -8 -22 116 -75 -12 54 -128 20 17 -101 93 9 -40 129 -37 -16 85 -111 -5 30 -123 58 16 -66 121 -8 -22 111 -79 -15 51 -129 22 22 -95 97 13 -39 127 -41 -21 78 -115 -4 32 -119 64 21 -63 126 -8 -26 107 -84 -20 47 -129 26 26 -90 102 16 -38 123 -44 -28 74 -116 -5 32 -114 69 27 -60 125 -10 -32 101 -88 -24 49 -125 31 33 -86 107 17 -41 121 -51 -32 69 -119 -5 37 -110 73 31 -56 125 -13 -36 95 -95 -28 49 -124 33 36 -81 109 17 -41 117 -55 -37 65 -121 -2 40 -106 79 33 -55 124 -17 -41 90 -98 -30 47 -120 37 40 -74 112 19 -43 112 -63 -40 64 -121 0 44 -99 85 39 -54 122 -21 -46 87 -101 -29 50 -117 45 47 -72 114 18 -47 107 -67 -45 63 -118 2 50 -92 88 42 -56 119 -24 -51 80 -105 -29 52 -112 49 53 -69 115 12 -53 102 -72 -49 61 -119 6 53 -89 90 44 -56 116 -30 -56 76 -103 -31 54 -106 53 56 -67 114 10 -57 97 -77 -52 61 -116 12 61 -84 93 45 -57 110 -35 -62 73 -107 -29 58 -101 59 60 -66 113 8 -63 92 -80 -54 61 -115 17 64 -80 98 42 -62 106 -42 -66 71 -106 -26 65 -97 64 63 -66 111 5 -68 85 -83 -56 64 -110 21 70 -76 97 40 -63 102 -44 -70 70 -106 -23 68 -92 67 64 -66 108 -1 -72 81 -86 -55 66 -105 27 75 -73 98 39 -70 96 -51 -73 68 -102 -17 73 -88 72 66 -66 105 -6 -78 79 -88 -53 68 -99 33 79 -73 98 34 -74 90 -56 -77 69 -103 -13 80 -83 74 65 -69 101 -11 -82 74 -89 -52 73 -94 39 84 -69 98 29 -78 85 -60 -78 68 -97 -7 84 -79 77 66 -74 94 -18 -87 72 -87 -48 78 -88 42 85 -70 94 26 -82 79 -62 -79 72 -92 -4 89 -75 79 64 -75 90 -21 -92 71 -86 -46 83 -82 46 88 -69 89 23 -89 77 -64 -78 74 -91 2 94 -72 79 61 -81 84 -28 -94 69 -87 -42 87 -76 50 89 -72 86 16 -96 71 -67 -76 78 -83 7 99 -69 78 57 -84 79 -32 -97 71 -83 -35 94 -73 53 90 -75 85 12 -100 69 -68 -74 82 -77 13 102 -68 74 54 -92 73 -36 -98 74 -79 -31 99 -68 53 88 -79 77 6 -103 66 -66 -72 88 -74 18 105 -70 74 51 -97 69 -38 -99 71 -75 -26 103 -67 55 85 -81 72 3 -109 67 -66 -68 89 -68 21 107 -70 71 46 -103 62 -40 -98 76 -70 -22 109 -65 55 87 -86 67 -2 -111 67 -62 -64 97 -65 23 107 -72 67 42 -106 62 -41 -99 81 -64 -16 113 -63 55 79 -92 63 -7 -113 66 -61 -59 102 -60 28 106 -72 63 36 -110 58 -43 -95 85 -60 -10 115 -62 52 78 -97 58 -11 -115 67 -57 -52 107 -56 29 106 -79 57 31 -114 58 -41 -93 89 -54 -6 117 -59 47 72 -102 52 -13 -116 69 -52 -48 113 -51 30 105 -81 50 25 -118 54 -41 -89 95 -49 -2 119 -62 47 65 -108 48 -16 -113 72 -47 -43 116 -50 33 102 -86 47 19 -121 53 -37 -85 101 -45 0 119 -63 43 62 -111 46 -18 -112 75 -41 -37 121 -47 29 99 -92 42 16 -123 56 -35 -77 104 -41 3 119 -65 39 57 -118 41 -18 -110 81 -38 -34 123 -48 26 93 -96 36 15 -125 56 -31 -74 110 -37 4 120 -71 33 54 -119 40 -18 -107 85 -31 -29 126 -47 21 90 -101 31 9 -125 58 -28 -69 116 -34 5 118 -76 28 47 -123 40 -16 -102 90 -26 -26 127 -47 20 84 -108 27 8 -123 64 -22 -61 119 -31 4 114 -79 21 42 -127 39 -13 -99 96 -22 -20 129 -49 17 81 -110 25 7 -124 65 -17 -58 121 -29 4 111 -84 16 38 -129 40 -11 -94 99 -19 -19 128 -55 13 74 -114 21 8 -119 71 -14 -53 125 -28 2 106 -89 11 34 -130 40 -6 -88 106 -14 -18 125 -56 7 70 -119 19 8 -117 74 -7 -48 128 -29 -2 103 -95 6 32 -132 43 -1 -84 112 -10 -19 125 -62 2 63 -124 19 6 -113 80 -1 -44 130 -29 -4 95 -100 4 29 -128 43 4 -79 117 -10 -20 123 -66 -5 59 -127 18 12 -108 86 3 -42 130 -35 -8 92 -104 2 29 -128 51 9 -72 118 -6 -19 119 -71 -8 56 -127 18 15 -104 90 7 -38 127 -35 -14 84 -109 -4 28 -125 54 16 -67 121 -7 -22 112 -77 -15 53 -128 21 20 -98 96 13 -38 127 -39 -19 80 -113 -3 30 -122 61 22 -66 124 -8 -24 108 -80 -20 50 -128 23 23 -93 100 13 -38 125 -42 -24 77 -116 -5 31 -117 66 25 -60 126 -8 -30 103 -87 -24 47 -125 26 29 -88 105 16 -42 125 -49 -28 71 -118 -6 35 -111 72 28 -57 125 -11 -33 97 -92 -25 47 -125 29 34 -84 110 16 -41 120 -52 -37 67 -120 -2 37 -107 75 33 -55 126 -14 -39 93 -93 -30 47 -123 37 39 -77 109 19 -42 113 -59 -40 66 -120 -1 43 -103 80 37 -54 123 -19 -42 90 -99 -30 48 -119 41 44 -74 113 16 -46 109 -65 -44 63 -120 0 46 -96 87 37 -54 121 -24 -49 82 -104 -31 51 -115 47 49 -71 114 16 -50 102 -70 -48 61 -119 5 52 -92 90 40 -56 118 -29 -55 78 -106 -29 53 -111 51 55 -66 112 11 -54 99 -74 -51 60 -118 9 58 -87 93 43 -57 112 -34 -59 76 -106 -29 56 -104 59 58 -65 113 9 -59 93 -78 -52 60 -114 14 63 -82 96 42 -60 109 -39 -65 72 -108 -26 61 -101 60 63 -65 113 7 -64 87 -80 -52 62 -111 18 68 -78 99 39 -62 104 -41 -68 70 -107 -22 64 -95 67 64 -66 109 0 -70 83 -85 -54 66 -106 23 74 -74 100 40 -67 98 -50 -73 68 -104 -21 70 -89 70 67 -65 107 -3 -75 80 -87 -56 68 -103 29 78 -74 98 37 -72 93 -53 -76 67 -102 -14 76 -84 72 65 -67 101 -11 -81 77 -86 -53 74 -97 34 81 -71 98 32 -75 87 -58 -76 69 -100 -13 81 -80 77 68 -70 97 -15 -86 71 -89 -51 75 -91 40 85 -70 94 28 -82 81 -61 -77 69 -94 -6 86 -80 78 65 -74 91 -22 -89 72 -87 -47 79 -84 44 85 -70 93 24 -86 76 -63 -79 73 -92 1 92 -72 78 62 -79 87 -25 -93 69 -88 -43 86 -81 47 87 -72 89 21 -90 74 -66 -77 77 -87 4 98 -70 78 60 -84 83 -30 -96 70 -84 -40 91 -75 50 89 -74 83 15 -97 69 -66 -73 80 -81 11 99 -67 77 58 -87 77 -34 -97 68 -82 -34 94 -73 52 87 -76 79 10 -103 68 -67 -73 84 -75 17 105 -67 74 53 -94 72 -37 -99 73 -78 -29 101 -66 56 88 -80 78 4 -105 65 -65 -70 88 -71 19 105 -68 72 46 -100 65 -42 -98 75 -74 -24 105 -65 55 85 -82 70 0 -108 64 -64 -66 94 -67 24 106 -70 67 43 -104 61 -43 -98 78 -68 -19 110 -62 54 83 -87 64 -4 -110 65 -63 -63 100 -62 25 105 -73 63 40 -109 59 -42 -95 81 -63 -14 114 -61 54 78 -94 60 -9 -113 65 -60 -56 105 -57 28 105 -76 60 32 -113 56 -43 -93 88 -58 -9 118 -62 52 74 -100 54 -12 -113 69 -55 -52 109 -54 29 105 -78 55 28 -117 56 -41 -91 91 -51 -5 121 -61 49 69 -103 50 -14 -114 70 -50 -47 113 -51 31 104 -84 49 22 -119 55 -40 -84 97 -45 -3 120 -62 43 65 -110 46 -18 -113 73 -46 -42 119 -48 30 100 -88 44 17 -123 55 -38 -81 102 -43 1 119 -65 39 58 -114 45 -18 -111 76 -41 -37 121 -47 30 97 -92 37 15 -126 55 -33 -77 106 -38 2 120 -66 37 54 -119 42 -17 -109 84 -34 -31 125 -48 25 91 -98 33 12 -125 59 -28 -71 113 -37 6 117 -71 30 48 -123 38 -16 -104 88 -28 -27 128 -48 24 88 -104 28 8 -125 60 -24 -66 117 -31 5 117 -75 25 43 -125 38 -15 -99 92 -24 -23 128 -51 18 79 -109 27 7 -124 66 -21 -61 122 -30 3 113 -83 20 39 -127 38 -11 -96 97 -19 -22 127 -53 13 76 -112 22 6 -122 69 -15 -54 123 -28 5 110 -86 14 36 -131 41 -7 -92 103 -18 -19 125 -53 9 72 -117 20 5 -119 72 -10 -48 126 -29 2 105 -92 10 31 -130 42 -4 -88 107 -12 -19 126 -58 4 65 -122 18 8 -114 79 -6 -48 129 -28 -1 97 -98 5 30 -129 47 1 -80 114 -10 -18 125 -63 -1 62 -124 18 13 -110 84 1 -43 129 -30 -7 94 -101 1 28 -128 48 6 -77 116 -7 -18 118 -68 -5 56 -126 19 14 -107 88 6 -42 129 -34 -11 89 -106 -1 29 -126 53 12 -69 121 -7 -22 116 -72 -12 52 -126 20 17 -103 94 9 -38 128 -37 -16 84 -110 -3 30 -123 56 17 -65 123 -6 -25 109 -80 -15 49 -128 21 22 -96 100 12 -38 126 -42 -20 80 -115 -7 30 -120 65 21 -61 125 -9 -26 107 -82 -20 47 -128 26 26 -89 104 15 -39 124 -46 -27 74 -118 -5 32 -114 68 25 -59 124 -9 -33 102 -90 -26 47 -127 28 32 -84 106 18 -39 121 -51 -32 70 -119 -5 37 -111 74 31 -56 126 -11 -37 95 -94 -26 47 -123 34 38 -81 110 17 -42 116 -55 -39 66 -121 -2 40 -106 79 35 -55 124 -17 -43 90 -99 -28 48 -120 36 41 -75 111 19 -44 111 -62 -43 64 -120 0 44 -100 83 39 -53 122 -20 -46 87 -102 -29 50 -118 43 47 -70 113 15 -49 106 -67 -44 62 -121 1 48 -93 89 41 -55 118 -26 -53 79 -104 -30 52 -111 49 53 -69 114 14 -52 102 -70 -50 61 -116 6 56 -88 93 43 -56 114 -31 -57 78 -106 -28 57 -105 55 55 -67 113 13 -57 97 -77 -53 59 -114 12 59 -84 95 43 -58 111 -36 -61 72 -106 -28 59 -103 59 61 -66 112 8 -64 92 -80 -54 62 -112 16 66 -79 97 42 -62 106 -42 -65 71 -108 -25 65 -97 64 64 -65 110 4 -69 86 -85 -57 63 -107 20 69 -75 97 41 -64 101 -47 -70 70 -106 -21 69 -93 69 64 -66 108 -2 -73 79 -86 -54 65 -104 27 75 -74 98 38 -67 95 -50 -75 67 -103 -17 73 -88 73 67 -67 105 -5 -77 79 -87 -53 70 -98 31 80 -72 96 33 -73 90 -56 -75 68 -101 -11 78 -81 75 67 -70 97 -13 -83 75 -89 -53 71 -94 38 82 -69 96 33 -78 85 -59 -77 71 -97 -7 87 -77 76 68 -72 93 -17 -89 72 -89 -48 79 -88 40 85 -70 94 26 -83 81 -62 -79 72 -93 -2 91 -74 80 66 -76 88 -21 -91 72 -87 -45 83 -82 46 89 -70 92 22 -90 76 -66 -78 72 -90 1 91 -72 77 62 -79 83 -27 -94 69 -85 -41 89 -76 49 90 -73 87 18 -93 72 -68 -78 77 -85 9 100 -71 77 58 -86 81 -31 -97 68 -84 -35 94 -73 53 90 -75 84 11 -101 68 -67 -73 83 -78 14 102 -68 76 55 -91 75 -35 -97 71 -80 -31 100 -67 53 88 -77 79 8 -104 66 -67 -70 86 -72 19 105 -70 73 51 -98 68 -40 -98 73 -75 -26 105 -65 54 88 -82 73 1 -108 67 -65 -69 91 -69 21 104 -69 70 46 -102 66 -39 -100 77 -71 -22 108 -62 55 83 -85 67 -3 -111 67 -62 -65 98 -64 25 109 -71 68 39 -105 61 -42 -96 83 -64 -17 113 -63 53 80 -90 63 -7 -115 66 -61 -57 100 -58 24 105 -74 61 35 -113 57 -43 -95 84 -59 -11 115 -59 51 76 -96 57 -12 -115 67 -58 -55 106 -56 28 107 -77 54 31 -118 55 -41 -92 89 -54 -6 117 -61 50 72 -101 52 -16 -115 69 -52 -48 112 -52 32 104 -81 50 27 -118 55 -40 -89 93 -51 -3 121 -62 46 67 -105 48 -15 -113 73 -48 -41 116 -49 30 102 -87 48 20 -121 52 -38 -84 100 -44 0 120 -63 44 61 -111 43 -17 -113 78 -43 -39 122 -50 28 101 -90 42 16 -123 53 -35 -79 105 -38 3 120 -68 37 57 -117 42 -18 -111 80 -37 -35 123 -47 26 93 -94 35 13 -126 56 -32 -73 110 -36 2 119 -71 32 52 -120 40 -17 -107 85 -33 -30 127 -47 24 89 -103 30 9 -126 58 -27 -67 114 -34 5 116 -74 28 44 -123 41 -16 -101 92 -27 -26 128 -48 23 85 -106 27 8 -126 63 -22 -63 118 -30 5 114 -78 22 41 -127 40 -13 -100 97 -19 -23 129 -51 16 80 -111 24 7 -123 66 -16 -58 123 -29 5 109 -83 16 40 -130 40 -10 -93 103 -16 -17 130 -51 12 75 -116 22 6 -121 71 -12 -54 126 -28 1 107 -89 13 33 -129 41 -5 -89 106 -15 -17 125 -57 7 68 -120 17 8 -116 75 -8 -50 129 -31 -1 102 -93 8 31 -129 45 0 -84 111 -11 -19 125 -60 2 65 -122 19 9 -112 80 -3 -45 129 -30 -5 97 -99 2 29 -129 48 4 -78 116 -8 -19 122 -67 -4 61 -126 19 12 -110 86 4 -44 131 -32 -10 91 -105 0 30 -125 52 9 -73 119 -9 -22 119 -72 -11 54 -129 18 13 -104 91 7 -39 129 -38 -15 84 -107 -3 30 -124 55 14 -68 123 -7 -24 114 -76 -14 53 -129 21 22 -98 97 12 -42 128 -40 -21 82 -114 -4 28 -118 61 21 -64 123 -8 -24 108 -80 -18 49 -127 23 26 -93 100 15 -40 126 -44 -25 76 -117 -7 31 -117 67 24 -60 124 -8 -30 104 -87 -23 47 -127 28 27 -86 104 14 -40 123 -48 -31 69 -119 -5 35 -111 71 31 -57 124 -12 -33 99 -96 -26 46 -122 32 35 -83 107 17 -42 119 -52 -35 66 -119 -3 39 -108 77 32 -54 124 -14 -38 93 -96 -29 47 -122 36 38 -78 110 18 -43 114 -58 -38 65 -121 -1 44 -102 80 37 -56 122 -18 -44 87 -102 -30 50 -119 41 44 -74 111 17 -46 108 -65 -45 63 -120 2 48 -96 85 38 -55 120 -24 -48 82 -103 -31 51 -115 48 51 -70 113 15 -50 105 -69 -48 61 -121 5 51 -90 91 42 -55 116 -27 -54 78 -106 -30 52 -111 52 52 -67 114 13 -54 99 -74 -51 60 -116 9 56 -85 93 43 -54 114 -32 -59 77 -106 -26 60 -105 56 59 -65 115 7 -60 95 -79 -55 63 -113 12 62 -82 96 43 -59 107 -38 -65 71 -107 -26 62 -98 62 62 -65 110 7 -65 90 -85 -55 62 -110 19 68 -79 97 41 -63 102 -44 -70 68 -107 -23 67 -94 66 66 -66 108 0 -71 83 -86 -54 64 -106 24 71 -75 98 39 -68 97 -47 -70 68 -106 -19 71 -88 69 65 -65 106 -5 -76 79 -87 -54 68 -101 30 76 -73 98 36 -72 93 -54 -76 68 -102 -13 76 -84 73 65 -67 103 -9 -82 77 -89 -54 70 -96 34 81 -71 95 34 -77 86 -56 -76 69 -101 -10 80 -80 75 67 -71 97 -14 -86 72 -88 -51 75 -90 41 88 -69 95 29 -81 82 -59 -79 69 -97 -4 87 -76 78 64 -73 93 -20 -88 70 -88 -46 80 -86 45 86 -70 91 25 -87 79 -64 -79 72 -92 -1 91 -72 78 62 -79 87 -25 -92 72 -87 -43 83 -80 48 88 -70 89 19 -91 75 -66 -78 77 -87 5 97 -71 78 60 -83 80 -30 -96 70 -83 -41 92 -76 51 91 -72 84 15 -97 73 -68 -75 81 -81 10 101 -70 77 57 -89 78 -35 -98 70 -82 -33 96 -72 53 88 -76 80 10 -102 68 -66 -76 85 -77 13 104 -68 75 52 -94 72 -38 -98 72 -78 -28 102 -68 54 88 -80 76 4 -106 66 -66 -69 89 -71 18 105 -67 73 47 -99 66 -39 -101 74 -73 -23 105 -65 54 86 -85 69 0 -111 64 -65 -65 95 -66 24 108 -68 69 44 -103 63 -41 -97 79 -70 -18 110 -63 54 81 -89 64 -5 -111 66 -61 -61 97 -63 26 107 -71 63 35 -108 60 -41 -94 82 -62 -14 116 -59 56 77 -94 59 -9 -114 67 -58 -56 105 -56 28 106 -75 60 30 -112 57 -44 -93 85 -57 -8 119 -60 52 74 -97 54 -12 -113 68 -54 -50 109 -52 29 104 -79 53 27 -116 56 -41 -89 91 -53 -4 119 -63 47 70 -104 50 -15 -114 70 -50 -46 113 -50 31 104 -83 48 21 -119 54 -39 -85 98 -46 -3 119 -61 43 67 -107 46 -16 -114 75 -43 -41 118 -49 30 100 -89 43 20 -122 55 -35 -82 102 -41 1 118 -65 39 60 -114 45 -18 -110 79 -40 -35 122 -47 27 98 -93 38 13 -126 55 -35 -77 107 -39 2 121 -69 34 53 -119 40 -18 -109 84 -35 -31 125 -48 24 93 -99 33 11 -125 56 -29 -70 111 -34 5 118 -71 31 50 -121 39 -17 -107 87 -29 -27 128 -47 23 87 -105 29 9 -125 61 -23 -67 116 -34 6 117 -76 25 46 -126 40 -13 -100 94 -24 -25 128 -48 18 80 -108 25 7 -124 64 -18 -61 121 -29 4 114 -81 19 40 -127 38 -10 -97 97 -20 -20 127 -51 13 76 -115 23 6 -121 68 -15 -55 124 -30 2 110 -84 13 36 -130 39 -6 -89 104 -15 -18 127 -56 10 72 -118 18 7 -118 73 -10 -52 127 -29 2 104 -91 8 32 -130 43 -2 -84 108 -12 -19 127 -61 5 67 -122 18 9 -114 77 -4 -47 128 -30 -4 100 -95 4 33 -128 45 0 -81 113 -10 -19 122 -64 0 63 -125 18 11 -111 84 1 -44 129 -31 -6 93 -101 2 30 -128 49 6 -76 118 -7 -19 119 -68 -8 56 -126 18 14 -105 88 6 -40 129 -33 -12 88 -107 0 28 -124 53 13 -70 121 -5 -21 114 -73 -11 54 -129 22 18 -100 93 8 -40 128 -37 -16 84 -111 -4 30 -125 57 16 -67 122 -7 -23 111 -80 -18 50 -129 21 19 -96 98 13 -39 126 -41 -21 78 -114 -3 33 -119 61 22 -63 124 -8 -26 108 -82 -21 48 -129 25 25 -90 106 14 -40 125 -46 -29 73 -116 -6 33 -114 67 28 -60 125 -9 -33 102 -91 -25 47 -125 30 31 -86 107 17 -41 119 -52 -31 70 -119 -5 37 -110 74 32 -55 126 -13 -35 96 -94 -25 44 -125 32 35 -81 111 17 -44 117 -56 -38 66 -121 -3 40 -104 78 32 -55 122 -16 -41 89 -98 -29 49 -118 38 42 -77 113 17 -44 111 -63 -40 62 -120 -1 45 -100 85 39 -54 121 -20 -45 85 -103 -30 50 -116 43 48 -72 115 14 -50 107 -69 -47 61 -121 1 50 -94 89 39 -55 120 -26 -51 80 -105 -29 52 -113 48 54 -69 115 13 -52 100 -72 -49 62 -117 6 55 -90 91 43 -56 115 -30 -57 76 -105 -29 55 -108 55 56 -67 113 13 -57 95 -77 -51 61 -114 13 60 -85 94 42 -58 111 -33 -62 75 -107 -28 58 -102 61 60 -66 112 8 -62 93 -79 -53 61 -112 17 66 -80 99 40 -60 105 -40 -67 71 -107 -24 63 -96 66 64 -65 109 2 -66 86 -83 -54 63 -108 22 71 -75 99 40 -63 101 -47 -71 70 -107 -23 68 -92 69 66 -65 108 -2 -73 82 -84 -53 69 -103 28 76 -76 99 38 -69 97 -51 -74 70 -103 -16 73 -87 72 65 -66 105 -6 -78 77 -89 -55 69 -100 33 79 -71 98 35 -71 91 -55 -78 69 -101 -12 78 -81 75 67 -70 101 -11 -84 74 -89 -52 71 -93 38 84 -70 98 32 -78 84 -60 -79 68 -98 -7 84 -78 78 65 -73 95 -19 -85 74 -91 -49 77 -87 42 85 -71 95 26 -87 81 -62 -79 72 -94 -4 88 -75 79 65 -76 89 -21 -92 70 -87 -46 80 -81 46 88 -70 91 24 -90 77 -64 -78 74 -89 4 94 -71 79 62 -79 83 -30 -93 69 -87 -41 89 -79 46 88 -72 88 18 -97 73 -66 -78 78 -83 11 98 -68 78 60 -86 80 -34 -98 69 -82 -37 93 -72 52 89 -74 84 13 -100 71 -66 -73 84 -78 13 103 -68 76 56 -90 74 -35 -97 69 -80 -31 98 -70 53 88 -78 78 7 -103 67 -66 -71 86 -76 17 104 -68 76 50 -93 70 -38 -99 74 -75 -26 102 -66 54 87 -82 74 1 -107 66 -64 -68 92 -68 21 105 -67 69 45 -101 65 -42 -98 76 -70 -21 108 -64 56 83 -87 68 -1 -110 65 -63 -64 98 -64 25 107 -71 67 40 -106 64 -41 -98 80 -65 -16 112 -61 53 80 -91 63 -7 -113 66 -61 -59 102 -57 29 107 -72 61 35 -112 59 -42 -95 84 -59 -10 116 -60 53 77 -96 57 -11 -114 65 -57 -53 108 -54 29 107 -77 58 30 -115 55 -43 -91 89 -53 -8 120 -60 50 72 -103 53 -13 -115 69 -52 -48 112 -52 30 104 -80 52 26 -118 56 -41 -89 93 -51 -5 119 -62 47 68 -110 49 -16 -114 73 -47 -44 117 -48 29 101 -86 46 19 -122 55 -40 -83 98 -45 0 120 -63 41 60 -112 44 -17 -111 77 -42 -39 122 -48 30 98 -89 41 18 -124 54 -35 -79 106 -39 2 120 -67 35 56 -117 41 -18 -111 81 -38 -36 124 -47 26 93 -96 35 11 -125 55 -31 -73 109 -37 5 119 -71 32 51 -122 39 -17 -107 85 -32 -30 125 -45 23 89 -101 31 12 -125 60 -27 -66 115 -33 5 118 -73 26 44 -124 39 -15 -103 90 -27 -25 129 -48 21 84 -108 27 9 -123 63 -24 -64 119 -32 5 117 -78 21 42 -127 38 -12 -97 95 -23 -22 128 -51 14 77 -110 23 8 -122 66 -17 -59 123 -26 4 113 -83 18 37 -130 40 -10 -93 101 -17 -21 128 -52 12 74 -116 20 9 -118 69 -11 -51 126 -29 1 106 -87 11 35 -130 42 -5 -88 104 -13 -19 125 -55 6 69 -119 19 8 -117 75 -6 -50 128 -28 -2 102 -96 6 32 -130 43 -1 -85 112 -9 -17 124 -59 -1 64 -124 20 10 -114 78 -1 -45 129 -31 -5 96 -98 3 30 -129 47 5 -79 113 -6 -17 121 -67 -3 58 -125 19 11 -110 85 3 -43 131 -32 -9 90 -104 -1 29 -129 51 9 -74 119 -7 -19 118 -71 -10 55 -127 19 16 -105 91 10 -39 131 -35 -13 86 -108 -4 29 -122 56 13 -66 120 -6 -23 113 -76 -15 50 -129 22 20 -98 94 11 -39 127 -39 -18 82 -112 -4 31 -119 62 20 -65 124 -8 -24 108 -82 -19 49 -127 23 24 -95 101 15 -39 125 -42 -26 76 -115 -7 30 -118 66 23 -62 124 -8 -29 102 -87 -22 46 -127 27 29 -88 104 15 -38 123 -49 -28 71 -118 -5 32 -113 70 30 -58 127 -12 -33 99 -92 -24 48 -126 31 37 -83 108 16 -42 119 -54 -34 68 -121 -4 36 -110 76 34 -56 127 -15 -37 93 -96 -27 49 -121 36 41 -80 111 19 -43 113 -59 -38 63 -122 -1 42 -101 80 38 -54 124 -19 -42 87 -99 -28 50 -118 43 45 -73 113 16 -47 109 -64 -44 62 -122 3 46 -96 86 37 -55 120 -23 -48 83 -102 -31 51 -115 47 49 -70 115 16 -52 104 -70 -50 61 -119 5 52 -92 89 42 -54 117 -27 -56 80 -104 -29 54 -109 51 56 -67 114 13 -54 98 -74 -49 59 -117 8 57 -86 95 44 -56 112 -33 -58 75 -107 -27 59 -104 56 59 -66 113 8 -59 94 -80 -54 61 -115 13 62 -81 97 43 -60 110 -38 -64 73 -107 -25 61 -100 60 61 -67 114 4 -62 90 -80 -56 62 -110 19 66 -78 97 41 -64 104 -45 -68 71 -106 -23 66 -94 65 63 -65 110 1 -70 84 -84 -56 63 -109 23 72 -74 98 39 -68 98 -50 -71 67 -105 -21 72 -89 68 66 -67 106 -4 -77 79 -85 -56 67 -102 31 77 -71 99 38 -70 92 -53 -75 68 -104 -15 76 -84 72 66 -68 102 -12 -81 77 -87 -53 72 -96 33 81 -72 96 33 -76 87 -56 -77 68 -100 -12 83 -80 76 67 -71 99 -14 -87 73 -88 -50 76 -89 38 83 -71 93 31 -81 84 -61 -78 71 -95 -3 85 -74 79 66 -75 92 -19 -89 70 -88 -47 81 -87 44 88 -71 94 24 -87 79 -64 -79 74 -92 -1 92 -71 79 65 -78 88 -27 -93 70 -86 -42 87 -81 48 89 -72 88 21 -90 72 -65 -77 76 -86 6 94 -70 76 60 -83 81 -30 -94 70 -83 -39 92 -75 51 89 -74 85 15 -96 72 -68 -76 81 -82 8 100 -69 77 57 -89 77 -31 -97 71 -81 -34 96 -70 53 89 -77 82 9 -103 67 -66 -74 83 -77 15 104 -70 75 54 -92 74 -38 -99 73 -78 -30 101 -70 56 87 -82 74 5 -105 63 -66 -70 87 -71 19 105 -69 72 47 -97 69 -40 -99 73 -72 -23 106 -65 55 85 -84 70 -2 -108 63 -64 -67 95 -67 23 108 -71 69 43 -105 63 -43 -98 79 -68 -21 108 -62 52 83 -87 64 -5 -111 64 -64 -61 100 -62 25 107 -71 63 37 -109 60 -43 -97 82 -62 -15 114 -61 53 79 -94 60 -11 -115 68 -57 -57 105 -56 28 106 -75 59 34 -111 58 -43 -95 88 -56 -9 116 -62 51 74 -100 55 -11 -115 67 -53 -51 108 -54 30 107 -78 55 29 -119 55 -40 -89 92 -52 -4 119 -60 47 69 -103 50 -13 -113 71 -50 -47 115 -50 29 104 -82 48 22 -120 57 -41 -87 96 -46 -1 120 -62 45 67 -108 46 -17 -111 75 -45 -41 120 -48 29 101 -87 43 18 -123 54 -37 -81 101 -42 1 122 -63 41 59 -115 43 -17 -110 78 -41 -34 124 -48 28 98 -93 39 15 -124 55 -34 -76 108 -37 5 121 -66 35 54 -119 40 -17 -110 81 -35 -32 125 -47 27 93 -98 33 12 -126 57 -28 -72 113 -37 5 118 -73 28 49 -122 40 -16 -106 88 -31 -27 128 -49 23 85 -105 30 10 -125 62 -24 -66 118 -31 5 115 -75 24 45 -125 37 -14 -100 93 -26 -23 128 -49 18 82 -108 27 8 -124 64 -20 -61 120 -30 6 114 -80 19 36 -128 40 -12 -96 98 -18 -22 128 -53 14 76 -114 23 7 -122 69 -13 -54 124 -30 2 110 -85 13 36 -129 40 -9 -92 105 -14 -20 127 -54 8 71 -118 21 6 -118 71 -7 -49 126 -29 -2 105 -92 9 33 -129 44 -3 -86 108 -14 -18 126 -59 3 66 -120 20 8 -117 79 -5 -46 128 -30 -5 99 -96 6 30 -130 45 1 -80 113 -10 -20 122 -64 0 62 -126 18 12 -110 83 3 -44 131 -30 -6 94 -102 1 30 -129 48 6 -75 118 -8 -17 118 -69 -8 57 -125 18 14 -106 90 6 -40 129 -35 -12 90 -106 0 28 -127 54 10 -71 121 -5 -21 114 -72 -11 53 -129 20 19 -102 94 9 -39 127 -37 -16 85 -111 -2 30 -123 58 15 -67 124 -5 -23 109 -78 -18 50 -129 21 21 -96 98 13 -38 126 -42 -23 78 -116 -4 30 -119 64 24 -62 125 -9 -28 107 -84 -20 47 -127 25 26 -92 103 14 -39 125 -45 -28 72 -119 -6 33 -114 68 28 -60 125 -9 -31 102 -89 -25 48 -127 29 31 -85 107 18 -41 121 -52 -32 69 -119 -5 35 -111 75 30 -56 124 -14 -34 95 -93 -26 45 -122 33 38 -79 110 16 -42 115 -56 -36 67 -119 -1 40 -105 78 36 -54 125 -15 -41 91 -97 -31 45 -121 39 42 -77 113 18 -44 110 -60 -42 63 -122 1 45 -99 84 38 -53 120 -23 -46 87 -101 -30 49 -118 43 46 -72 113 16 -47 107 -67 -45 63 -120 2 50 -95 87 40 -55 117 -26 -51 80 -105 -30 52 -114 47 52 -69 114 13 -52 101 -71 -50 60 -118 5 53 -91 91 41 -55 117 -30 -57 76 -107 -29 56 -108 55 58 -65 115 11 -59 96 -75 -52 60 -118 13 59 -84 95 42 -58 111 -37 -62 74 -108 -26 58 -101 61 59 -65 113 6 -62 92 -82 -56 61 -114 15 65 -79 97 41 -60 106 -41 -67 70 -106 -23 64 -97 63 64 -65 111 2 -67 89 -84 -57 62 -108 23 72 -77 96 41 -64 102 -48 -69 70 -105 -21 69 -91 67 65 -65 108 -2 -74 80 -85 -54 65 -104 26 74 -73 97 38 -70 96 -51 -73 67 -104 -18 74 -87 72 66 -68 104 -8 -79 76 -88 -54 69 -100 32 80 -71 96 35 -76 89 -56 -78 68 -102 -13 79 -81 74 66 -69 100 -12 -81 75 -88 -52 74 -95 39 82 -70 95 33 -78 87 -61 -75 71 -100 -9 85 -78 74 65 -74 95 -18 -87 71 -87 -49 78 -88 42 85 -69 91 28 -85 82 -62 -79 72 -93 -3 89 -73 79 66 -78 89 -23 -92 72 -89 -46 83 -83 46 88 -70 93 21 -91 78 -65 -79 76 -88 2 94 -73 77 62 -81 86 -28 -95 70 -85 -42 89 -79 49 90 -72 86 18 -96 74 -67 -79 76 -84 6 97 -68 77 60 -84 79 -32 -96 71 -84 -36 93 -74 52 88 -73 81 12 -99 70 -67 -76 83 -79 13 100 -68 77 52 -89 74 -36 -97 73 -79 -31 98 -67 52 90 -77 77 7 -103 66 -67 -71 84 -73 17 105 -69 74 48 -96 69 -38 -98 73 -74 -28 103 -66 54 84 -81 72 1 -108 65 -65 -68 90 -67 22 105 -69 71 44 -102 67 -41 -96 77 -70 -20 109 -66 54 84 -87 67 -1 -112 66 -63 -63 96 -63 25 108 -71 66 41 -107 61 -43 -95 79 -64 -16 113 -62 53 83 -94 61 -7 -113 65 -60 -60 102 -57 26 108 -74 60 36 -112 58 -42 -96 83 -59 -11 115 -61 52 76 -97 57 -12 -114 67 -55 -54 106 -57 29 105 -78 58 31 -114 56 -42 -92 90 -56 -5 117 -61 50 72 -101 52 -13 -115 70 -53 -48 109 -50 32 103 -80 51 25 -119 54 -40 -88 95 -50 -2 120 -61 48 66 -110 48 -16 -115 72 -47 -42 116 -50 29 102 -87 45 21 -121 54 -38 -84 98 -45 -1 122 -65 41 63 -114 44 -19 -112 74 -41 -37 120 -47 30 99 -90 38 16 -124 55 -36 -77 104 -41 2 122 -67 38 55 -117 42 -19 -109 80 -37 -35 125 -47 27 94 -95 38 13 -125 57 -30 -74 110 -36 5 122 -70 32 53 -122 41 -15 -105 85 -33 -29 126 -48 25 89 -102 31 9 -124 59 -27 -67 113 -33 6 116 -74 27 46 -124 41 -15 -104 89 -26 -27 127 -49 21 83 -107 26 8 -125 61 -21 -64 119 -30 5 115 -79 21 40 -126 39 -13 -99 96 -21 -23 127 -50 15 79 -111 24 6 -122 66 -17 -57 121 -28 4 111 -84 17 38 -130 40 -7 -93 101 -17 -19 128 -53 13 73 -115 21 5 -121 70 -14 -53 125 -28 2 108 -90 10 33 -131 41 -6 -88 106 -13 -19 124 -55 7 69 -119 19 7 -117 75 -6 -47 129 -31 -1 101 -95 7 32 -129 45 -2 -84 112 -9 -18 125 -62 1 64 -121 21 10 -113 81 0 -44 129 -30 -6 97 -101 6 27 -129 45 3 -78 114 -9 -18 123 -64 -4 60 -126 18 13 -108 86 2 -41 129 -34 -9 93 -104 0 29 -126 51 9 -74 119 -6 -17 118 -71 -9 56 -127 17 16 -104 91 8 -42 128 -34 -16 85 -108 -1 28 -124 56 14 -71 123 -5 -21 115 -78 -14 52 -129 20 20 -99 97 12 -39 128 -39 -20 82 -112 -1 30 -122 61 19 -64 124 -10 -24 110 -83 -18 50 -128 24 24 -93 102 15 -37 126 -45 -24 76 -117 -4 30 -117 67 24 -60 126 -7 -27 103 -88 -23 46 -127 29 28 -88 105 17 -40 123 -49 -29 70 -119 -6 35 -113 70 27 -58 125 -10 -32 97 -93 -26 47 -124 31 34 -81 108 18 -41 120 -52 -34 69 -119 -5 39 -107 76 34 -56 124 -15 -37 92 -96 -30 47 -122 36 40 -78 112 18 -44 115 -60 -37 66 -120 -3 42 -102 81 36 -54 122 -17 -43 88 -99 -31 49 -118 39 44 -77 112 17 -46 110 -64 -44 62 -120 1 45 -97 87 39 -54 120 -23 -47 83 -102 -31 49 -114 46 51 -71 115 15 -52 104 -70 -47 62 -118 4 50 -90 89 40 -56 117 -27 -54 79 -106 -30 54 -110 52 54 -67 115 13 -54 99 -74 -51 61 -117 8 58 -86 93 42 -56 116 -34 -59 76 -107 -30 57 -106 58 57 -66 113 9 -58 95 -79 -53 60 -114 12 62 -82 96 42 -60 111 -37 -63 73 -107 -25 61 -99 62 64 -64 113 6 -67 89 -83 -54 63 -109 19 67 -79 97 41 -63 104 -43 -67 69 -107 -23 67 -94 66 65 -63 110 0 -70 82 -83 -55 64 -107 23 71 -75 99 39 -66 100 -50 -71 68 -105 -19 70 -89 71 67 -67 105 -5 -74 80 -88 -55 66 -101 29 78 -72 99 37 -71 93 -53 -75 68 -102 -14 76 -85 75 66 -68 102 -8 -81 75 -89 -53 71 -97 33 81 -71 98 35 -75 88 -56 -78 71 -101 -10 82 -80 76 66 -71 94 -14 -86 73 -89 -52 75 -90 37 84 -70 94 30 -81 83 -61 -78 70 -97 -6 87 -75 78 65 -72 91 -20 -91 73 -88 -47 79 -85 44 86 -69 93 25 -85 78 -64 -78 71 -93 0 92 -72 76 64 -79 86 -26 -92 70 -86 -43 84 -82 48 88 -71 88 19 -93 73 -65 -77 76 -88 5 96 -72 78 61 -83 81 -28 -95 71 -85 -41 89 -76 52 89 -73 83 15 -98 73 -65 -76 79 -82 10 99 -70 75 58 -89 77 -33 -97 71 -80 -33 97 -71 55 89 -77 82 10 -102 67 -68 -73 85 -76 16 104 -70 75 53 -93 70 -38 -99 72 -77 -30 101 -66 53 89 -80 75 2 -105 66 -67 -71 89 -71 18 106 -69 72 48 -98 67 -40 -99 74 -73 -23 107 -64 55 84 -83 70 0 -108 64 -64 -67 95 -65 22 106 -71 68 44 -105 62 -42 -96 78 -70 -19 110 -63 54 84 -89 65 -5 -114 64 -62 -62 99 -62 28 106 -73 64 38 -108 59 -42 -96 82 -61 -13 114 -60 52 80 -95 61 -10 -113 67 -58 -59 104 -59 29 107 -76 58 32 -113 57 -42 -94 87 -56 -9 117 -59 51 76 -97 55 -14 -112 68 -53 -51 110 -53 29 106 -79 55 27 -118 55 -40 -88 92 -50 -6 119 -60 48 70 -105 51 -15 -113 71 -51 -45 115 -51 31 103 -83 50 23 -119 55 -41 -86 97 -47 -3 120 -62 46 64 -112 47 -18 -113 73 -44 -43 118 -47 29 101 -87 42 18 -121 54 -37 -82 102 -41 1 121 -64 39 59 -112 43 -17 -112 79 -39 -35 123 -48 28 96 -93 39 16 -124 56 -34 -75 107 -38 4 120 -69 35 54 -118 41 -18 -110 82 -35 -31 126 -47 25 92 -97 32 10 -125 59 -31 -70 113 -35 6 118 -72 29 49 -123 38 -16 -105 88 -30 -30 127 -48 23 85 -103 27 8 -124 61 -24 -66 116 -32 4 117 -76 25 44 -126 39 -15 -102 93 -24 -24 129 -49 19 80 -108 25 7 -125 63 -20 -60 122 -29 5 113 -81 17 40 -127 39 -12 -97 96 -20 -20 128 -53 15 78 -114 23 8 -122 69 -15 -54 124 -29 2 110 -88 16 35 -128 40 -8 -92 105 -16 -20 126 -56 9 71 -116 19 6 -121 74 -10 -52 129 -30 1 105 -90 11 34 -129 44 -4 -85 110 -11 -19 126 -57 5 66 -121 18 8 -115 78 -4 -48 129 -31 -3 100 -97 6 30 -127 44 1 -81 113 -10 -17 122 -61 -1 62 -123 19 10 -111 83 1 -45 129 -32 -8 94 -102 4 29 -127 48 8 -75 116 -6 -19 120 -68 -5 55 -129 18 14 -105 86 5 -40 129 -33 -14 89 -107 -2 28 -126 53 12 -70 121 -6 -20 116 -73 -11 53 -126 18 17 -98 95 9 -41 130 -37 -18 83 -111 -4 30 -122 58 17 -66 125 -8 -24 113 -78 -17 50 -129 23 21 -96 98 11 -37 126 -40 -21 79 -113 -5 33 -118 63 24 -63 124 -9 -28 106 -85 -20 50 -128 26 27 -88 103 17 -40 125 -45 -28 74 -118 -5 33 -115 68 28 -59 125 -9 -31 101 -89 -23 49 -127 30 31 -85 107 18 -40 120 -52 -32 70 -119 -3 36 -110 74 33 -57 125 -11 -35 96 -94 -27 47 -125 33 37 -79 111 16 -42 115 -57 -38 66 -121 -5 40 -103 79 36 -59 124 -19 -40 91 -98 -30 47 -120 39 41 -75 111 16 -44 112 -60 -42 63 -120 0 46 -100 83 40 -54 121 -21 -45 86 -101 -30 50 -118 43 45 -71 114 17 -49 104 -68 -44 63 -119 5 49 -95 88 41 -55 119 -25 -52 81 -104 -30 50 -112 50 53 -67 112 15 -52 101 -71 -51 59 -117 6 55 -88 92 43 -55 114 -29 -55 76 -105 -29 54 -106 54 56 -68 115 12 -59 95 -76 -52 60 -116 9 59 -83 95 42 -58 111 -34 -60 74 -108 -26 59 -103 60 61 -65 113 8 -62 90 -80 -54 60 -112 16 65 -79 97 43 -63 106 -39 -64 70 -107 -24 64 -98 63 64 -65 110 5 -68 87 -83 -54 64 -108 22 70 -77 99 41 -64 103 -46 -69 70 -107 -23 70 -91 67 65 -67 107 -3 -74 83 -85 -54 66 -103 26 75 -74 98 40 -69 95 -53 -74 67 -101 -17 74 -88 75 65 -67 104 -7 -78 78 -88 -52 70 -98 30 80 -70 97 37 -72 90 -56 -75 70 -101 -11 78 -83 76 66 -69 101 -12 -81 75 -88 -54 73 -94 38 82 -69 97 31 -81 86 -58 -80 69 -98 -7 84 -77 76 67 -72 95 -16 -88 71 -88 -49 78 -87 41 85 -70 93 27 -85 81 -62 -79 71 -94 -3 88 -74 78 65 -76 90 -22 -91 72 -88 -45 82 -81 45 86 -69 89 23 -89 76 -64 -79 74 -90 1 94 -72 78 62 -79 87 -29 -93 68 -85 -42 90 -77 49 88 -70 87 17 -95 74 -66 -77 78 -84 8 98 -70 78 58 -86 80 -32 -99 70 -82 -36 92 -74 51 88 -74 82 13 -100 69 -66 -75 81 -79 14 102 -69 77 55 -89 74 -35 -98 70 -77 -31 98 -70 53 87 -78 76 8 -103 66 -66 -73 87 -74 16 103 -68 72 51 -95 68 -38 -97 74 -76 -26 104 -65 55 86 -80 73 1 -106 66 -64 -70 92 -69 22 105 -69 68 45 -100 66 -42 -100 77 -70 -20 109 -63 54 83 -85 67 -3 -111 64 -63 -64 97 -63 25 108 -71 68 41 -107 62 -43 -96 80 -67 -16 111 -61 56 80 -90 62 -6 -114 65 -59 -61 101 -57 26 106 -73 61 37 -111 58 -43 -94 84 -59 -11 115 -61 52 77 -96 58 -10 -116 67 -57 -56 106 -55 30 107 -80 57 31 -115 55 -42 -93 90 -54 -7 119 -60 49 72 -100 51 -14 -114 68 -52 -51 112 -52 31 105 -79 51 25 -120 55 -40 -88 94 -51 -3 119 -61 45 67 -105 49 -15 -113 72 -47 -44 118 -51 30 101 -85 47 20 -122 55 -37 -82 100 -45 2 120 -63 42 62 -113 44 -17 -113 78 -43 -38 121 -47 27 99 -91 41 16 -125 55 -35 -79 104 -41 4 121 -66 37 59 -117 42 -16 -110 81 -40 -33 122 -48 28 94 -96 35 12 -124 57 -32 -74 109 -36 6 120 -70 35 52 -120 39 -17 -107 87 -32 -30 126 -50 23 89 -98 31 9 -125 61 -27 -70 116 -32 5 116 -74 27 48 -123 40 -16 -103 91 -27 -24 127 -47 23 84 -107 27 9 -125 63 -24 -63 120 -31 4 114 -80 23 42 -127 38 -12 -98 96 -23 -22 128 -50 14 78 -113 24 7 -124 66 -16 -57 122 -30 6 110 -85 18 38 -128 39 -9 -93 102 -17 -19 126 -54 11 73 -114 20 6 -119 68 -13 -54 126 -27 2 107 -87 10 34 -130 40 -4 -90 108 -14 -18 127 -56 9 69 -121 20 8 -115 77 -6 -49 129 -29 -3 101 -94 7 32 -130 44 -1 -82 111 -12 -19 126 -61 1 62 -122 18 10 -114 80 -1 -45 131 -31 -4 99 -99 5 30 -129 47 4 -78 116 -8 -20 123 -64 -4 60 -126 18 12 -108 85 3 -41 130 -33 -9 91 -104 -1 28 -128 51 9 -72 119 -5 -21 116 -72 -9 55 -128 21 15 -104 92 6 -41 129 -35 -15 88 -109 -2 28 -125 55 14 -67 123 -6 -21 114 -76 -13 53 -126 21 18 -98 96 11 -38 128 -40 -20 82 -111 -4 30 -121 60 21 -61 124 -7 -25 107 -83 -18 48 -128 25 22 -93 101 14 -39 126 -42 -24 75 -118 -6 32 -115 67 24 -60 125 -8 -29 105 -87 -23 48 -127 29 30 -88 106 17 -39 124 -48 -30 71 -119 -3 34 -111 71 28 -58 126 -12 -35 99 -93 -25 48 -126 31 34 -83 109 18 -40 119 -54 -33 69 -117 -6 36 -107 77 32 -56 124 -13 -39 94 -96 -27 46 -122 37 41 -77 111 17 -42 113 -59 -39 65 -120 -3 42 -103 81 36 -54 122 -18 -45 88 -99 -30 48 -120 42 44 -75 115 17 -46 109 -66 -45 63 -121 0 48 -96 86 39 -56 120 -23 -48 83 -103 -30 50 -114 47 51 -71 113 15 -50 104 -70 -48 60 -119 5 52 -93 91 41 -57 118 -28 -55 80 -104 -30 53 -107 52 54 -69 114 11 -52 98 -74 -51 61 -117 9 58 -86 92 41 -57 115 -34 -59 76 -108 -27 58 -103 55 60 -66 113 9 -59 95 -78 -54 63 -115 13 63 -83 96 45 -59 108 -38 -64 72 -107 -26 62 -100 63 63 -65 115 6 -64 89 -80 -55 63 -110 18 67 -78 98 40 -63 103 -43 -67 71 -107 -23 65 -95 66 63 -65 108 2 -72 84 -85 -56 64 -108 23 73 -75 99 40 -67 99 -48 -70 68 -106 -20 72 -89 71 65 -65 105 -2 -75 79 -88 -54 67 -99 28 76 -71 98 36 -72 94 -53 -76 69 -101 -15 77 -85 73 65 -69 102 -11 -78 76 -92 -52 71 -96 35 82 -71 96 33 -78 88 -58 -76 70 -100 -10 82 -79 76 68 -71 97 -14 -84 72 -88 -52 77 -92 40 85 -70 96 29 -82 84 -61 -76 72 -98 -5 88 -75 77 66 -75 93 -20 -89 73 -90 -47 81 -84 43 90 -71 92 24 -85 78 -64 -78 72 -92 0 92 -74 77 63 -79 87 -25 -91 71 -88 -45 85 -83 47 88 -71 91 19 -92 75 -64 -77 77 -88 5 97 -70 77 60 -83 82 -31 -96 68 -83 -39 91 -74 50 89 -73 84 16 -96 72 -64 -76 81 -82 8 100 -69 79 57 -89 78 -34 -95 72 -82 -34 96 -70 53 87 -76 81 11 -103 68 -68 -74 84 -76 15 106 -69 75 53 -94 72 -37 -98 74 -78 -29 100 -68 54 86 -79 74 6 -106 65 -66 -69 88 -70 19 105 -69 72 49 -98 65 -39 -99 76 -73 -23 106 -66 57 86 -85 71 0 -109 67 -63 -68 94 -67 22 107 -69 68 44 -105 62 -41 -98 79 -68 -19 111 -62 53 83 -89 63 -5 -112 66 -61 -63 100 -62 26 109 -73 63 39 -110 59 -43 -95 80 -62 -15 115 -62 54 79 -94 61 -8 -114 66 -58 -54 106 -56 29 106 -76 60 35 -113 58 -41 -92 86 -58 -8 117 -61 51 75 -99 56 -13 -115 68 -56 -53 110 -52 30 106 -79 53 27 -118 56 -41 -88 90 -54 -6 118 -60 46 70 -103 50 -15 -115 71 -50 -45 114 -52 31 102 -80 49 23 -122 54 -39 -86 97 -47 -1 120 -63 43 64 -109 46 -15 -113 74 -45 -41 120 -49 29 100 -87 43 19 -124 55 -38 -80 101 -43 1 120 -66 40 59 -113 43 -18 -111 81 -40 -36 122 -47 27 96 -93 38 15 -125 57 -33 -75 108 -38 4 121 -68 36 52 -119 41 -16 -109 83 -35 -30 128 -48 24 91 -99 35 12 -126 58 -30 -70 112 -33 4 119 -72 29 48 -124 40 -17 -105 89 -29 -29 127 -47 22 87 -103 31 12 -124 61 -24 -65 117 -32 5 115 -75 24 44 -125 39 -16 -102 92 -23 -25 130 -49 16 82 -108 24 8 -123 65 -20 -60 120 -29 4 113 -81 20 41 -127 39 -12 -97 98 -19 -22 127 -52 13 76 -114 22 6 -122 68 -15 -56 123 -30 4 109 -87 14 36 -132 41 -7 -91 104 -13 -19 128 -56 9 72 -117 20 8 -119 73 -7 -51 126 -30 1 104 -93 9 34 -129 42 -4 -86 108 -11 -18 124 -59 4 65 -122 18 9 -115 78 -2 -48 126 -30 -4 98 -98 4 31 -131 45 2 -80 114 -9 -20 122 -63 -1 61 -124 19 12 -110 82 2 -44 129 -31 -7 94 -102 3 29 -128 49 8 -76 117 -8 -21 121 -69 -8 56 -126 19 13 -105 89 5 -42 130 -32 -11 87 -108 -2 28 -125 54 13 -71 121 -9 -21 116 -74 -10 53 -127 19 16 -102 92 10 -38 129 -37 -15 83 -109 -3 31 -123 59 16 -67 121 -7 -24 111 -77 -16 50 -129 23 21 -95 99 12 -39 128 -42 -23 79 -113 -6 31 -118 64 20 -62 123 -8 -27 107 -85 -20 48 -127 26 27 -90 104 14 -38 125 -47 -28 74 -116 -5 33 -115 68 28 -57 125 -10 -30 99 -89 -24 47 -127 30 32 -85 107 18 -39 121 -51 -34 69 -118 -5 37 -109 72 31 -56 125 -13 -37 96 -93 -26 46 -124 32 35 -82 110 17 -41 117 -57 -38 67 -122 -1 40 -105 78 35 -54 123 -17 -42 90 -97 -32 47 -120 38 44 -75 113 17 -43 112 -61 -41 63 -122 -1 44 -99 83 38 -53 121 -21 -46 85 -102 -28 48 -116 45 47 -73 115 17 -48 108 -67 -46 62 -120 1 51 -93 87 42 -57 120 -27 -50 80 -104 -29 52 -112 51 52 -67 114 15 -52 102 -73 -50 61 -119 6 54 -89 91 42 -56 116 -30 -57 78 -106 -30 53 -107 54 55 -67 113 11 -56 96 -77 -52 61 -115 12 60 -86 93 44 -58 111 -35 -60 74 -108 -27 60 -103 60 62 -65 113 5 -62 91 -81 -53 63 -111 18 66 -79 98 43 -61 106 -41 -66 70 -107 -24 63 -98 65 62 -64 110 4 -67 84 -84 -54 64 -107 22 71 -76 97 42 -67 101 -47 -68 68 -107 -21 67 -91 69 65 -66 108 -1 -73 83 -87 -55 65 -104 27 74 -73 97 37 -69 95 -50 -72 70 -104 -18 75 -87 71 66 -67 105 -8 -78 77 -88 -54 71 -97 31 79 -71 97 36 -73 90 -54 -77 68 -101 -13 79 -82 74 67 -68 100 -13 -83 72 -89 -53 73 -93 36 85 -71 96 31 -79 86 -59 -77 69 -98 -7 83 -77 76 65 -73 96 -17 -87 72 -90 -48 77 -89 42 86 -72 92 27 -87 82 -63 -78 70 -94 -2 88 -72 78 64 -77 88 -22 -90 71 -88 -45 82 -81 45 88 -71 90 23 -90 76 -66 -79 74 -88 1 95 -74 78 62 -79 84 -28 -95 72 -84 -41 88 -79 49 87 -73 89 16 -94 73 -66 -78 76 -86 6 99 -71 77 58 -86 78 -33 -98 72 -84 -38 91 -73 53 90 -76 83 13 -99 68 -66 -75 81 -79 14 101 -70 75 54 -90 74 -35 -99 72 -78 -32 100 -68 53 87 -78 79 7 -102 67 -66 -72 88 -73 17 102 -69 74 49 -98 69 -38 -100 74 -76 -26 103 -66 55 87 -83 73 2 -107 65 -66 -68 92 -67 21 107 -70 71 47 -102 64 -39 -98 75 -71 -20 107 -64 54 83 -86 65 -2 -110 66 -64 -62 97 -65 25 108 -73 67 42 -108 61 -43 -97 80 -64 -16 112 -61 53 82 -91 62 -7 -112 65 -61 -60 101 -58 27 109 -75 61 36 -111 59 -44 -95 84 -60 -12 117 -60 52 75 -96 56 -10 -113 68 -57 -54 108 -55 30 106 -76 55 31 -115 54 -42 -93 88 -54 -6 120 -61 51 72 -103 52 -12 -116 70 -52 -49 113 -51 30 103 -81 51 25 -120 54 -39 -88 94 -48 -3 118 -64 45 68 -106 48 -16 -115 71 -48 -44 116 -50 30 100 -86 45 21 -123 54 -38 -83 99 -45 2 122 -62 42 62 -113 45 -17 -113 77 -43 -39 119 -47 29 98 -89 42 18 -125 56 -35 -80 104 -40 2 122 -66 37 55 -116 42 -17 -110 78 -36 -34 122 -47 28 93 -95 34 11 -126 57 -32 -73 111 -35 6 117 -71 32 51 -119 39 -17 -106 86 -30 -31 125 -48 24 89 -101 30 9 -127 58 -27 -69 115 -33 4 117 -74 28 45 -126 39 -15 -104 90 -27 -23 128 -49 20 83 -107 27 7 -124 63 -21 -61 119 -30 6 112 -79 23 40 -127 39 -13 -101 95 -21 -22 128 -49 18 79 -113 25 8 -123 65 -19 -57 121 -28 4 110 -82 18 38 -130 38 -10 -95 102 -17 -21 128 -54 11 73 -115 20 7 -121 72 -12 -52 125 -28 2 107 -89 10 37 -130 40 -6 -87 107 -13 -17 127 -55 5 69 -120 18 8 -117 75 -7 -48 128 -28 -1 102 -96 8 31 -130 43 -2 -85 111 -9 -17 124 -62 3 64 -122 18 9 -111 79 -2 -45 130 -30 -5 97 -100 4 30 -128 46 5 -78 115 -6 -17 123 -66 -6 59 -125 17 11 -109 86 4 -44 129 -32 -10 91 -104 1 28 -125 53 9 -73 118 -9 -21 117 -71 -9 54 -128 19 16 -103 92 7 -40 128 -35 -16 85 -108 -3 29 -124 55 15 -69 121 -9 -23 113 -74 -14 50 -129 19 20 -98 95 11 -39 127 -41 -18 80 -113 -5 30 -120 60 18 -65 122 -9 -25 109 -82 -17 47 -127 26 25 -91 101 13 -38 127 -43 -23 77 -117 -5 32 -115 67 23 -60 124 -8 -30 106 -87 -22 49 -127 26 28 -86 105 18 -40 121 -49 -29 73 -119 -6 34 -112 71 30 -57 124 -12 -34 99 -89 -24 47 -125 31 33 -83 108 17 -40 120 -52 -36 69 -120 -5 37 -106 78 33 -57 125 -15 -39 92 -96 -28 49 -122 36 40 -78 112 18 -43 114 -60 -41 67 -120 -2 44 -102 79 36 -54 122 -17 -43 88 -101 -28 49 -119 41 45 -75 113 16 -46 112 -65 -43 62 -120 2 46 -98 88 40 -53 120 -23 -49 82 -104 -30 51 -115 47 49 -72 115 13 -51 102 -68 -47 63 -120 4 51 -93 90 41 -56 117 -27 -53 78 -106 -31 54 -109 51 54 -70 114 14 -53 97 -76 -52 61 -117 8 56 -87 93 41 -55 114 -33 -61 75 -107 -29 58 -106 56 59 -66 114 8 -61 94 -78 -53 60 -114 14 63 -82 96 43 -61 108 -38 -63 73 -107 -27 62 -99 61 62 -64 112 8 -64 89 -82 -53 62 -110 18 67 -79 94 41 -62 103 -42 -68 70 -104 -23 66 -92 67 62 -66 110 1 -70 84 -86 -55 63 -106 23 73 -74 98 38 -68 99 -46 -73 68 -103 -18 72 -90 71 66 -67 106 -2 -76 78 -88 -52 68 -102 29 76 -71 98 36 -72 93 -52 -77 71 -103 -15 76 -84 75 66 -67 100 -9 -79 77 -90 -52 71 -96 33 81 -71 98 34 -76 87 -56 -77 67 -100 -8 82 -80 77 67 -71 96 -15 -85 73 -88 -49 76 -92 39 82 -70 96 28 -83 82 -62 -79 71 -97 -4 88 -77 76 65 -76 91 -20 -89 70 -89 -49 79 -86 43 88 -70 93 25 -89 79 -63 -77 72 -95 -1 92 -73 78 65 -80 87 -25 -93 70 -86 -45 86 -80 46 89 -73 89 21 -93 73 -63 -75 77 -88 5 94 -70 78 62 -84 80 -30 -95 70 -84 -40 92 -75 52 90 -74 85 14 -97 69 -67 -77 80 -83 12 100 -68 76 59 -88 76 -33 -99 71 -82 -34 94 -72 52 89 -75 82 8 -102 68 -67 -71 85 -76 15 104 -68 76 55 -92 71 -38 -97 73 -79 -29 102 -67 54 88 -78 76 5 -107 67 -66 -69 88 -72
0.000000 0.049913 0.099652 0.149221 0.198619 0.247850 0.296914 0.345814 0.394552 0.443127 0.491543 0.539801 0.587903 0.635849 0.683642 0.731283 0.778773 0.826114 0.873307 0.920353 0.967255 1.014012 1.060627 1.107101 1.153436 1.199631 1.245689 1.291611 1.337398 1.383051 1.428571 1.473960 1.519219 1.564348 1.609350 1.654224 1.698972 1.743596 1.788095 1.832472 1.876726 1.920860 1.964874 2.008770 2.052547 2.096207 2.139751 2.183180 2.226495 2.269697 2.312786 2.355763 2.398630 2.441387 2.484035 2.526575 2.569007 2.611333 2.653553 2.695668 2.737679 2.779586 2.821391 2.863094 2.904696 2.946197 2.987599 3.028901 3.070106 3.111212 3.152222 3.193136 3.233954 3.274677 3.315306 3.355841 3.396284 3.436634 3.476893 3.517060 3.557137 3.597124 3.637022 3.676832 3.716553 3.756187 3.795734 3.835195 3.874570 3.913860 3.953065 3.992186 4.031223 4.070178 4.109050 4.147840 4.186548 4.225176 4.263723 4.302190 4.340578 4.378887 4.417118 4.455270 4.493345 4.531343 4.569264 4.607109 4.644879 4.682573 4.720192 4.757738 4.795209 4.832607 4.869932 4.907184 4.944364 4.981473 5.018510 5.055476 5.092371 5.129197 5.165953 5.202639 5.239257 5.275806 5.312286 5.348699 5.385045 5.421324 5.457536 5.493681 5.529761 5.565775 5.601724 5.637608 5.673428 5.709183 5.744875 5.780503 5.816068 5.851570 5.887009 5.922387 5.957702 5.992957 6.028149 6.063282 6.098353 6.133364 6.168316 6.203208 6.238040 6.272813 6.307528 6.342184 6.376783 6.411323 6.445806 6.480231 6.514600 6.548912 6.583167 6.617366 6.651510 6.685598 6.719630 6.753607 6.787530 6.821398 6.855212 6.888972 6.922678 6.956331 6.989931 7.023477 7.056971 7.090412 7.123801 7.157138 7.190423 7.223657 7.256840 7.289971 7.323052 7.356082 7.389062 7.421991 7.454871 7.487701 7.520482 7.553214 7.585896 7.618530 7.651115 7.683652 7.716141 7.748582 7.780975 7.813321 7.845619 7.877870 7.910075 7.942233 7.974344 8.006409 8.038428 8.070402 8.102329 8.134211 8.166048 8.197840 8.229587 8.261289 8.292946 8.324560 8.356129 8.387654 8.419136 8.450573 8.481968 8.513319 8.544627 8.575892 8.607115 8.638295 8.669433 8.700528 8.731582 8.762593 8.793563 8.824492 8.855379 8.886225 8.917030 8.947794 8.978518 9.009201 9.039843 9.070446 9.101008 9.131530 9.162013 9.192456 9.222860 9.253224 9.283550 9.313836 9.344084 9.374292 9.404463 9.434595 9.464689 9.494744 9.524762 9.554742 9.584684 9.614589 9.644456 9.674286 9.704079 9.733836 9.763555 9.793237 9.822884 9.852493 9.882067 9.911604 9.941105 9.970570 10.000000 10.029394 10.058752 10.088076 10.117363 10.146616 10.175834 10.205017 10.234165 10.263279 10.292358 10.321403 10.350413 10.379390 10.408332 10.437240 10.466115 10.494956 10.523764 10.552538 10.581279 10.609987 10.638661 10.667303 10.695912 10.724488 10.753031 10.781542 10.810021 10.838467 10.866881 10.895263 10.923613 10.951932 10.980218 11.008473 11.036697 11.064888 11.093049 11.121179 11.149277 11.177344 11.205381 11.233386 11.261361 11.289305 11.317219 11.345103 11.372956 11.400779 11.428571 11.456334 11.484067 11.511770 11.539444 11.567087 11.594701 11.622286 11.649842 11.677368 11.704865 11.732333 11.759772 11.787182 11.814563 11.841916 11.869240 11.896536 11.923803 11.951041 11.978252 12.005434 12.032588 12.059715 12.086813 12.113884 12.140927 12.167942 12.194929 12.221890 12.248822 12.275728 12.302606 12.329457 12.356281 12.383078 12.409848 12.436592 12.463308 12.489998 12.516661 12.543298 12.569909 12.596493 12.623051 12.649582 12.676088 12.702567 12.729021 12.755449 12.781850 12.808227 12.834577 12.860902 12.887201 12.913475 12.939724 12.965947 12.992145 13.018318 13.044466 13.070589 13.096687 13.122760 13.148809 13.174833 13.200832 13.226806 13.252756 13.278682 13.304583 13.330460 13.356312 13.382141 13.407945 13.433726 13.459482 13.485215 13.510923 13.536608 13.562270 13.587907 13.613521 13.639112 13.664679 13.690223 13.715743 13.741241 13.766715 13.792166 13.817594 13.842999 13.868381 13.893740 13.919076 13.944390 13.969681 13.994949 14.020195 14.045418 14.070619 14.095797 14.120954 14.146087 14.171199 14.196289 14.221356 14.246402 14.271425 14.296427 14.321406 14.346364 14.371300 14.396215 14.421108 14.445979 14.470829 14.495657 14.520464 14.545250 14.570014 14.594757 14.619479 14.644180 14.668860 14.693518 14.718156 14.742773 14.767369 14.791944 14.816498 14.841032 14.865545 14.890037 14.914509 14.938961 14.963392 14.987802 15.012193 15.036563 15.060912 15.085242 15.109551 15.133841 15.158110 15.182359 15.206588 15.230798 15.254987 15.279157 15.303307 15.327438 15.351549 15.375640 15.399711 15.423763 15.447796 15.471809 15.495803 15.519778 15.543733 15.567669 15.591586 15.615484 15.639362 15.663222 15.687062 15.710884 15.734687 15.758471 15.782236 15.805982 15.829710 15.853419 15.877109 15.900781 15.924434 15.948069 15.971685 15.995283 16.018862 16.042423 16.065966 16.089490 16.112997 16.136485 16.159955 16.183407 16.206841 16.230257 16.253655 16.277035 16.300397 16.323741 16.347068 16.370377 16.393668 16.416941 16.440197 16.463435 16.486656 16.509859 16.533045 16.556213 16.579364 16.602498 16.625614 16.648713 16.671794 16.694859 16.717906 16.740937 16.763950 16.786946 16.809925 16.832887 16.855832 16.878761 16.901672 16.924567 16.947444 16.970306 16.993150 17.015978 17.038789 17.061583 17.084361 17.107123 17.129867 17.152596 17.175308 17.198004 17.220683 17.243346 17.265993 17.288623 17.311237 17.333835 17.356417 17.378983 17.401533 17.424067 17.446584 17.469086 17.491572 17.514042 17.536496 17.558934 17.581357 17.603763 17.626154 17.648529 17.670889 17.693233 17.715561 17.737874 17.760171 17.782453 17.804719 17.826970 17.849205 17.871425 17.893630 17.915819 17.937994 17.960152 17.982296 18.004424 18.026538 18.048636 18.070719 18.092787 18.114840 18.136878 18.158901 18.180909 18.202902 18.224881 18.246844 18.268793 18.290726 18.312646 18.334550 18.356440 18.378314 18.400175 18.422021 18.443852 18.465668 18.487470 18.509258 18.531031 18.552790 18.574534 18.596264 18.617979 18.639681 18.661368 18.683040 18.704699 18.726343 18.747973 18.769589 18.791191 18.812778 18.834352 18.855911 18.877457 18.898988 18.920506 18.942010 18.963499 18.984975 19.006437 19.027885 19.049320 19.070740 19.092147 19.113540 19.134920 19.156285 19.177638 19.198976 19.220301 19.241612 19.262910 19.284194 19.305465 19.326723 19.347967 19.369197 19.390414 19.411618 19.432808 19.453986 19.475149 19.496300 19.517437 19.538562 19.559672 19.580770 19.601855 19.622926 19.643985 19.665030 19.686063 19.707082 19.728088 19.749082 19.770062 19.791030 19.811984 19.832926 19.853855 19.874771 19.895675 19.916565 19.937443 19.958308 19.979160 20.000000 20.020833 20.041667 20.062500 20.083333 20.104167 20.125000 20.145833 20.166667 20.187500 20.208333 20.229167 20.250000 20.270833 20.291667 20.312500 20.333333 20.354167 20.375000 20.395833 20.416667 20.437500 20.458333 20.479167 20.500000 20.520833 20.541667 20.562500 20.583333 20.604167 20.625000 20.645833 20.666667 20.687500 20.708333 20.729167 20.750000 20.770833 20.791667 20.812500 20.833333 20.854167 20.875000 20.895833 20.916667 20.937500 20.958333 20.979167 21.000000 21.020833 21.041667 21.062500 21.083333 21.104167 21.125000 21.145833 21.166667 21.187500 21.208333 21.229167 21.250000 21.270833 21.291667 21.312500 21.333333 21.354167 21.375000 21.395833 21.416667 21.437500 21.458333 21.479167 21.500000 21.520833 21.541667 21.562500 21.583333 21.604167 21.625000 21.645833 21.666667 21.687500 21.708333 21.729167 21.750000 21.770833 21.791667 21.812500 21.833333 21.854167 21.875000 21.895833 21.916667 21.937500 21.958333 21.979167 22.000000 22.020833 22.041667 22.062500 22.083333 22.104167 22.125000 22.145833 22.166667 22.187500 22.208333 22.229167 22.250000 22.270833 22.291667 22.312500 22.333333 22.354167 22.375000 22.395833 22.416667 22.437500 22.458333 22.479167 22.500000 22.520833 22.541667 22.562500 22.583333 22.604167 22.625000 22.645833 22.666667 22.687500 22.708333 22.729167 22.750000 22.770833 22.791667 22.812500 22.833333 22.854167 22.875000 22.895833 22.916667 22.937500 22.958333 22.979167 23.000000 23.020833 23.041667 23.062500 23.083333 23.104167 23.125000 23.145833 23.166667 23.187500 23.208333 23.229167 23.250000 23.270833 23.291667 23.312500 23.333333 23.354167 23.375000 23.395833 23.416667 23.437500 23.458333 23.479167 23.500000 23.520833 23.541667 23.562500 23.583333 23.604167 23.625000 23.645833 23.666667 23.687500 23.708333 23.729167 23.750000 23.770833 23.791667 23.812500 23.833333 23.854167 23.875000 23.895833 23.916667 23.937500 23.958333 23.979167 24.000000 24.020833 24.041667 24.062500 24.083333 24.104167 24.125000 24.145833 24.166667 24.187500 24.208333 24.229167 24.250000 24.270833 24.291667 24.312500 24.333333 24.354167 24.375000 24.395833 24.416667 24.437500 24.458333 24.479167 24.500000 24.520833 24.541667 24.562500 24.583333 24.604167 24.625000 24.645833 24.666667 24.687500 24.708333 24.729167 24.750000 24.770833 24.791667 24.812500 24.833333 24.854167 24.875000 24.895833 24.916667 24.937500 24.958333 24.979167 25.000000 25.020833 25.041667 25.062500 25.083333 25.104167 25.125000 25.145833 25.166667 25.187500 25.208333 25.229167 25.250000 25.270833 25.291667 25.312500 25.333333 25.354167 25.375000 25.395833 25.416667 25.437500 25.458333 25.479167 25.500000 25.520833 25.541667 25.562500 25.583333 25.604167 25.625000 25.645833 25.666667 25.687500 25.708333 25.729167 25.750000 25.770833 25.791667 25.812500 25.833333 25.854167 25.875000 25.895833 25.916667 25.937500 25.958333 25.979167
