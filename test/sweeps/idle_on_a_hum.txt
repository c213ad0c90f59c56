1 87 102 37 -54 -94 -52 40 108 93 9 -77 -92 -28 61 103 58 -34 -104 -91 -8 74 89 22 -69 -110 -67 27 93 82 1 -79 -93 -24 68 112 71 -23 -88 -75 10 90 103 35 -60 -106 -63 26 92 74 -10 -92 -106 -43 50 95 55 -36 -100 -85 2 88 103 38 -53 -93 -52 42 106 92 7 -77 -92 -29 62 100 56 -37 -108 -92 -9 72 88 22 -71 -110 -67 28 96 85 3 -79 -91 -26 71 111 71 -23 -90 -75 9 89 100 33 -63 -106 -66 26 88 74 -11 -94 -107 -41 53 98 57 -36 -98 -84 3 90 105 40 -51 -93 -50 41 108 92 6 -79 -95 -30 59 100 54 -40 -107 -92 -9 73 88 23 -66 -107 -65 30 97 84 4 -77 -89 -22 71 114 70 -24 -89 -73 6 86 100 33 -64 -107 -67 25 90 74 -8 -93 -108 -38 53 100 57 -34 -97 -80 5 90 107 39 -51 -93 -49 39 105 88 4 -80 -97 -32 56 98 55 -39 -107 -92 -11 75 89 24 -66 -106 -61 31 99 88 5 -77 -88 -23 71 112 67 -23 -90 -76 4 85 98 29 -65 -110 -68 22 88 74 -9 -94 -104 -39 56 100 59 -31 -93 -78 7 89 106 43 -50 -94 -52 40 105 89 4 -83 -98 -35 55 98 52 -41 -108 -94 -8 76 91 26 -64 -106 -61 34 101 90 9 -73 -90 -20 71 112 69 -23 -91 -78 2 83 97 28 -67 -111 -69 23 90 72 -9 -92 -105 -36 58 101 60 -31 -93 -76 7 93 108 42 -49 -94 -53 38 104 86 1 -83 -101 -35 55 94 51 -40 -109 -94 -9 75 91 27 -64 -104 -58 36 103 92 6 -74 -87 -21 70 111 69 -26 -93 -83 1 81 95 27 -67 -112 -69 22 88 73 -10 -89 -103 -38 59 101 62 -28 -92 -75 8 91 108 42 -49 -95 -54 37 102 84 -1 -85 -102 -38 52 93 50 -42 -108 -92 -8 77 93 28 -63 -101 -57 37 103 91 8 -74 -88 -24 70 112 66 -27 -96 -82 1 79 92 26 -68 -112 -72 22 89 76 -7 -90 -103 -36 59 106 64 -27 -89 -76 11 93 108 42 -51 -94 -55 35 99 82 -3 -86 -103 -38 54 94 51 -43 -107 -89 -7 78 94 28 -61 -101 -58 39 107 92 10 -74 -87 -22 70 111 66 -29 -97 -85 -2 79 91 25 -69 -113 -71 22 88 74 -6 -89 -101 -31 62 108 66 -23 -89 -76 11 93 105 41 -53 -98 -57 35 99 82 -3 -88 -108 -41 51 90 51 -40 -107 -91 -7 79 96 32 -59 -98 -55 40 107 91 9 -73 -89 -23 68 108 62 -31 -98 -87 -4 77 90 22 -70 -116 -70 23 89 76 -5 -86 -100 -30 62 109 66 -24 -87 -74 8 93 106 39 -55 -99 -59 31 98 79 -4 -92 -106 -42 50 93 50 -43 -106 -89 -4 80 97 34 -58 -97 -54 41 107 93 8 -74 -90 -25 66 105 62 -31 -100 -88 -4 76 88 22 -72 -113 -69 25 90 76 -4 -83 -97 -28 66 111 69 -23 -88 -71 9 90 108 39 -56 -100 -61 31 95 77 -7 -92 -106 -42 52 92 51 -40 -105 -88 -2 84 98 37 -55 -94 -52 40 108 94 9 -74 -90 -25 63 104 61 -34 -102 -91 -6 74 87 23 -69 -111 -68 25 91 79 -1 -82 -95 -28 66 110 69 -23 -90 -75 10 91 105 35 -57 -101 -63 28 91 78 -8 -93 -107 -42 52 95 53 -38 -102 -85 0 83 101 37 -53 -95 -51 42 108 93 8 -77 -92 -29 62 102 57 -37 -104 -91 -6 75 87 21 -71 -112 -68 26 93 82 1 -79 -95 -25 68 110 70 -23 -88 -71 10 92 105 34 -58 -103 -63 26 90 77 -8 -93 -108 -41 50 96 54 -37 -102 -84 1 86 104 39 -52 -95 -49 43 108 90 8 -76 -93 -28 61 102 58 -40 -105 -92 -10 72 89 22 -69 -112 -69 27 96 82 2 -79 -93 -25 68 113 72 -21 -89 -75 7 90 101 35 -62 -105 -63 28 90 75 -7 -92 -110 -41 54 95 56 -37 -98 -83 3 89 101 38 -51 -95 -50 41 108 91 6 -77 -93 -31 60 100 55 -40 -105 -93 -11 74 88 23 -69 -110 -65 29 96 84 4 -78 -90 -25 71 114 71 -22 -88 -77 6 90 99 31 -61 -107 -67 23 91 73 -10 -95 -107 -40 54 99 57 -35 -99 -81 6 88 105 40 -50 -94 -50 42 106 90 6 -79 -95 -33 59 98 53 -40 -108 -93 -9 71 87 24 -67 -107 -65 31 96 85 6 -75 -88 -23 69 112 68 -21 -89 -78 7 85 99 29 -66 -108 -69 25 88 73 -10 -93 -107 -39 55 99 58 -30 -97 -80 7 91 105 41 -51 -94 -51 39 105 88 5 -82 -98 -34 57 97 54 -40 -110 -93 -11 75 90 24 -68 -108 -63 32 99 90 7 -75 -90 -22 70 112 70 -23 -93 -78 4 83 96 28 -67 -109 -69 24 88 73 -9 -93 -107 -37 56 101 58 -29 -93 -78 5 92 106 41 -50 -94 -52 39 105 87 5 -84 -100 -35 53 96 52 -42 -108 -92 -10 75 91 27 -66 -106 -61 34 103 90 7 -73 -88 -21 70 113 68 -24 -92 -78 1 81 96 27 -68 -112 -69 20 87 74 -9 -91 -104 -36 59 103 61 -30 -93 -77 9 94 108 41 -51 -94 -53 39 103 86 -1 -87 -102 -36 53 94 51 -41 -108 -91 -9 75 93 28 -62 -102 -58 36 104 91 7 -72 -88 -22 70 111 67 -26 -93 -82 0 79 94 24 -68 -112 -71 21 87 74 -9 -90 -102 -36 59 104 63 -27 -91 -74 8 93 108 43 -52 -95 -53 37 100 83 -3 -87 -103 -40 53 94 50 -42 -107 -92 -7 76 94 28 -62 -99 -56 39 104 92 10 -72 -88 -21 70 109 69 -28 -95 -84 -3 80 93 23 -69 -114 -72 23 87 75 -6 -88 -100 -33 61 105 65 -25 -91 -74 9 96 109 40 -52 -98 -55 37 99 83 -3 -88 -104 -42 50 95 50 -40 -105 -91 -5 79 94 32 -59 -100 -56 37 106 92 9 -75 -87 -22 67 109 64 -32 -95 -85 -5 79 91 25 -69 -112 -69 22 89 75 -7 -87 -99 -33 63 108 65 -24 -87 -74 11 94 107 40 -53 -97 -57 32 97 80 -3 -87 -105 -43 52 93 50 -42 -105 -91 -5 80 98 30 -56 -99 -54 41 107 91 11 -74 -90 -24 65 108 65 -32 -100 -88 -6 75 89 24 -69 -112 -71 24 89 76 -4 -86 -95 -30 64 109 67 -22 -87 -73 9 94 105 39 -55 -99 -59 32 96 81 -7 -90 -108 -42 51 92 51 -41 -104 -88 -4 82 98 35 -55 -96 -52 43 107 93 8 -73 -91 -26 65 106 61 -33 -101 -89 -7 74 88 21 -70 -112 -69 24 91 79 -4 -86 -97 -27 66 112 68 -21 -86 -72 10 93 105 40 -57 -101 -60 29 95 78 -8 -90 -106 -42 52 95 51 -40 -103 -86 0 85 100 34 -56 -94 -50 43 108 93 10 -74 -91 -27 62 104 59 -33 -104 -92 -10 74 90 21 -71 -112 -67 26 94 81 -1 -82 -94 -25 65 111 70 -22 -88 -74 8 91 105 36 -57 -101 -63 28 91 78 -7 -93 -106 -41 49 95 53 -37 -101 -86 1 86 104 38 -55 -92 -50 40 107 92 9 -77 -91 -29 63 102 57 -36 -104 -90 -11 72 87 24 -69 -113 -70 28 95 81 2 -79 -91 -25 68 113 69 -22 -89 -75 7 88 101 35 -60 -104 -63 27 91 77 -9 -93 -108 -40 53 92 55 -37 -100 -83 0 86 103 42 -53 -94 -51 41 108 94 7 -77 -94 -28 60 101 56 -37 -105 -93 -8 71 88 22 -70 -108 -66 28 95 84 3 -79 -92 -22 70 112 69 -23 -88 -76 7 88 101 33 -62 -106 -65 26 92 75 -11 -91 -108 -42 53 96 56 -35 -99 -80 5 89 106 41 -50 -93 -50 42 106 91 5 -78 -95 -31 58 98 56 -40 -107 -93 -9 73 87 22 -67 -109 -65 29 99 86 4 -79 -88 -24 69 112 69 -22 -90 -77 6 86 97 31 -64 -109 -69 23 88 73 -10 -92 -106 -40 54 97 56 -32 -95 -81 4 89 105 42 -52 -91 -49 41 106 89 6 -80 -99 -34 57 97 54 -40 -106 -93 -9 75 90 24 -66 -105 -63 31 100 86 5 -76 -89 -21 69 113 70 -23 -90 -75 3 84 97 29 -65 -109 -66 25 88 71 -8 -92 -107 -38 55 99 58 -30 -94 -79 6 92 106 41 -51 -93 -50 40 105 89 1 -82 -99 -37 56 96 52 -40 -107 -92 -10 74 92 24 -65 -105 -59 34 102 88 8 -75 -88 -22 71 112 69 -23 -92 -79 2 84 96 27 -67 -111 -70 23 88 73 -11 -93 -105 -37 57 101 61 -31 -92 -75 8 92 107 43 -51 -94 -52 37 104 87 1 -84 -99 -37 54 96 51 -40 -108 -93 -9 76 90 28 -62 -105 -61 34 102 91 8 -72 -86 -23 70 111 70 -25 -92 -81 2 80 94 25 -69 -111 -71 23 88 74 -8 -90 -103 -37 59 104 62 -28 -91 -75 9 94 109 43 -51 -93 -55 37 103 84 -1 -86 -102 -37 54 94 51 -41 -106 -93 -7 75 93 27 -62 -103 -56 38 105 91 7 -75 -88 -21 70 110 66 -26 -93 -82 -1 80 93 25 -70 -111 -70 22 88 75 -7 -90 -101 -35 58 105 63 -27 -91 -75 9 93 108 43 -51 -95 -54 37 101 83 -3 -88 -104 -40 51 93 50 -41 -106 -93 -7 78 94 31 -60 -100 -57 39 106 92 9 -72 -91 -24 67 108 65 -29 -97 -84 -2 79 91 24 -69 -112 -71 24 89 76 -9 -88 -101 -31 63 107 66 -25 -90 -73 9 93 106 40 -53 -96 -57 35 96 80 -5 -88 -104 -43 51 94 51 -40 -105 -90 -7 79 97 31 -59 -99 -53 39 105 92 11 -72 -87 -23 68 107 63 -32 -99 -85 -5 76 90 24 -69 -115 -73 21 90 77 -4 -86 -99 -31 63 107 70 -24 -88 -73 11 93 108 42 -55 -99 -59 32 95 80 -5 -89 -105 -41 51 92 51 -40 -105 -89 -5 82 97 32 -58 -96 -55 41 109 94 11 -73 -90 -24 64 107 63 -32 -99 -88 -8 77 89 22 -71 -113 -70 22 91 77 -3 -85 -96 -30 66 109 69 -22 -87 -74 9 92 105 38 -54 -101 -60 31 96 80 -7 -92 -107 -42 48 94 52 -39 -104 -88 -3 83 99 36 -56 -96 -52 40 107 93 10 -75 -91 -26 63 105 60 -34 -101 -91 -9 74 88 21 -71 -113 -70 25 91 79 -2 -82 -96 -28 67 108 69 -23 -87 -74 8 93 104 36 -57 -103 -61 30 92 78 -8 -93 -109 -40 52 93 53 -40 -103 -86 -2 84 101 36 -55 -94 -50 42 108 94 9 -78 -91 -28 62 104 58 -37 -101 -91 -8 74 88 22 -69 -112 -68 26 94 82 0 -83 -94 -25 68 112 70 -21 -90 -74 10 91 103 35 -59 -103 -62 27 93 76 -11 -93 -108 -42 51 94 53 -37 -101 -85 1 84 103 38 -53 -93 -51 39 106 92 8 -77 -94 -28 61 100 56 -36 -105 -91 -9 74 87 21 -70 -111 -65 28 95 83 0 -79 -94 -23 68 111 72 -23 -89 -75 6 89 101 34 -62 -103 -65 27 90 75 -9 -93 -108 -40 52 96 56 -38 -100 -82 2 87 103 39 -50 -94 -51 41 108 91 5 -78 -95 -30 58 99 55 -38 -104 -91 -9 74 89 23 -68 -110 -66 30 96 84 3 -78 -91 -24 69 112 70 -19 -90 -73 5 88 100 33 -63 -108 -67 24 88 74 -10 -95 -109 -40 52 96 56 -34 -97 -81 6 89 106 40 -50 -94 -51 41 109 92 7 -80 -98 -32 59 97 56 -38 -108 -93 -10 73 88 24 -67 -105 -64 30 100 87 4 -77 -90 -25 69 113 69 -23 -90 -77 5 86 100 31 -65 -107 -67 24 89 73 -11 -92 -107 -40 55 100 58 -30 -96 -77 7 91 106 42 -52 -92 -50 42 106 89 4 -82 -97 -35 55 98 55 -41 -107 -91 -11 75 89 25 -66 -105 -61 32 102 89 8 -76 -88 -22 71 111 72 -24 -91 -80 3 84 97 27 -65 -110 -68 21 89 72 -11 -92 -105 -38 55 100 59 -29 -96 -79 6 92 106 42 -52 -95 -51 40 103 89 2 -84 -100 -34 54 97 53 -40 -107 -92 -9 72 91 26 -65 -106 -60 33 102 89 8 -75 -88 -22 70 112 69 -27 -94 -80 1 83 95 26 -66 -110 -69 22 87 73 -9 -91 -104 -36 57 103 60 -30 -92 -77 7 91 108 43 -49 -94 -53 37 104 86 0 -84 -100 -37 54 93 51 -41 -107 -92 -9 76 90 27 -62 -104 -59 38 104 91 9 -72 -88 -23 70 113 66 -26 -94 -81 0 81 92 25 -68 -112 -69 21 87 74 -8 -89 -105 -36 59 105 63 -27 -89 -75 9 93 109 42 -52 -94 -53 36 101 86 -2 -88 -103 -39 52 93 51 -41 -106 -94 -7 77 94 29 -60 -101 -57 37 106 92 9 -72 -87 -23 68 110 67 -27 -97 -82 -2 79 93 24 -69 -111 -69 21 87 74 -7 -89 -102 -34 60 106 65 -25 -89 -73 12 93 109 41 -52 -95 -56 35 100 83 -1 -88 -104 -40 52 91 52 -41 -107 -91 -6 77 96 29 -58 -100 -55 39 106 93 9 -73 -88 -24 69 108 66 -30 -96 -85 -5 78 92 24 -71 -114 -69 23 89 76 -6 -89 -101 -33 64 107 64 -24 -89 -74 9 92 107 40 -53 -96 -57 32 96 81 -4 -90 -106 -41 52 94 50 -42 -106 -91 -6 81 97 32 -57 -99 -55 38 106 92 10 -74 -88 -24 66 109 62 -32 -97 -87 -5 79 88 24 -70 -113 -71 23 91 77 -5 -85 -97 -30 64 108 68 -24 -87 -74 11 92 107 38 -55 -100 -59 31 94 81 -4 -90 -107 -42 49 94 50 -40 -105 -89 -2 82 98 35 -56 -98 -53 41 107 94 11 -75 -90 -25 65 105 62 -33 -99 -88 -7 75 89 22 -70 -112 -69 24 90 78 -3 -84 -95 -28 66 109 68 -23 -86 -74 10 92 107 39 -57 -100 -62 30 94 76 -8 -91 -105 -41 51 93 50 -41 -106 -88 -1 85 100 36 -54 -93 -51 43 109 92 9 -76 -91 -27 63 105 60 -35 -102 -89 -7 76 87 22 -72 -111 -67 24 94 81 -1 -84 -96 -27 67 111 70 -22 -88 -74 8 91 106 36 -58 -101 -61 29 92 78 -9 -91 -106 -41 50 93 53 -40 -101 -86 -1 86 102 37 -52 -95 -51 40 109 93 7 -75 -93 -29 62 100 58 -36 -103 -92 -10 73 87 23 -67 -110 -67 25 93 81 2 -79 -93 -26 69 112 69 -23 -90 -73 8 90 103 36 -57 -104 -63 26 89 75 -11 -95 -109 -41 51 93 54 -37 -101 -84 2 88 104 39 -53 -95 -49 43 106 92 8 -77 -94 -30 62 101 57 -38 -105 -92 -8 71 89 22 -69 -110 -68 27 97 83 3 -79 -93 -24 69 112 72 -24 -88 -75 8 88 101 33 -61 -106 -66 26 92 73 -10 -94 -106 -39 53 98 56 -36 -97 -83 2 90 106 41 -51 -94 -52 43 107 93 7 -78 -96 -32 59 98 56 -38 -108 -92 -10 73 88 24 -68 -108 -64 29 97 87 6 -77 -89 -22 72 114 70 -22 -90 -76 5 85 98 30 -63 -107 -66 23 89 72 -10 -92 -105 -41 54 98 60 -33 -96 -82 5 92 107 42 -51 -94 -50 40 108 89 4 -80 -97 -34 56 97 55 -41 -107 -92 -8 74 89 24 -67 -107 -63 32 98 86 7 -74 -89 -23 71 112 70 -23 -90 -76 4 84 99 29 -66 -108 -66 22 88 73 -10 -91 -105 -39 55 99 59 -32 -94 -78 6 92 106 44 -51 -94 -51 41 105 87 4 -81 -100 -37 56 95 53 -39 -106 -93 -9 74 89 25 -65 -105 -62 32 102 89 7 -74 -90 -21 70 112 70 -24 -91 -77 2 81 95 27 -66 -111 -69 22 86 75 -10 -93 -106 -37 60 99 60 -28 -94 -77 7 92 108 41 -52 -95 -52 41 104 86 3 -83 -101 -37 54 94 51 -41 -109 -94 -9 74 91 27 -63 -103 -59 35 103 90 8 -74 -88 -21 71 113 70 -25 -94 -82 -1 81 94 27 -68 -111 -71 23 90 73 -7 -90 -105 -35 59 103 61 -27 -91 -77 9 94 108 41 -51 -94 -53 37 101 84 -1 -87 -102 -36 52 94 51 -41 -108 -92 -9 75 92 29 -62 -103 -57 35 104 89 9 -72 -89 -21 69 110 67 -25 -95 -82 -2 80 93 25 -69 -113 -70 22 88 74 -8 -91 -102 -36 61 104 63 -25 -91 -75 9 94 108 41 -52 -97 -53 35 100 83 -2 -88 -104 -40 52 95 49 -41 -107 -91 -8 79 95 28 -62 -99 -56 38 104 92 10 -74 -87 -23 69 110 66 -29 -97 -83 -2 79 90 23 -69 -113 -70 24 88 75 -8 -87 -100 -32 61 106 65 -25 -89 -73 11 93 110 40 -53 -98 -56 34 97 81 -5 -89 -106 -41 49 92 50 -41 -105 -92 -7 80 95 32 -60 -102 -52 40 109 93 9 -73 -89 -23 68 109 63 -30 -98 -85 -5 79 90 23 -71 -112 -70 22 90 77 -5 -87 -99 -30 65 108 67 -23 -88 -73 10 90 107 40 -55 -98 -59 32 97 79 -8 -89 -106 -41 49 91 50 -41 -105 -89 -4 80 98 33 -56 -96 -55 40 107 93 12 -74 -89 -24 64 108 63 -32 -99 -85 -7 77 91 21 -70 -114 -69 23 91 77 -2 -83 -95 -29 65 109 68 -23 -89 -73 11 93 106 37 -54 -98 -59 30 95 78 -8 -90 -106 -41 51 93 50 -38 -104 -88 -2 81 99 36 -55 -98 -52 42 106 95 10 -74 -90 -25 65 105 61 -35 -100 -91 -8 74 88 22 -69 -112 -69 27 91 79 -2 -82 -95 -26 66 111 70 -22 -87 -75 10 91 107 36 -59 -99 -59 29 91 76 -8 -92 -107 -41 51 94 54 -37 -102 -86 0 85 101 37 -52 -93 -50 42 107 91 9 -75 -92 -27 62 104 56 -35 -103 -90 -8 73 88 21 -70 -112 -68 25 93 79 0 -84 -93 -24 67 111 70 -21 -87 -74 8 91 104 34 -58 -102 -65 27 91 74 -10 -91 -108 -41 52 93 55 -38 -100 -84 2 87 103 39 -53 -93 -52 42 109 93 7 -75 -93 -28 61 102 57 -36 -105 -92 -10 72 88 23 -68 -110 -67 29 97 82 1 -80 -92 -23 70 113 72 -22 -88 -77 7 89 103 34 -61 -105 -65 24 90 74 -10 -94 -108 -41 51 95 54 -36 -99 -82 0 88 103 38 -51 -93 -51 41 106 93 9 -77 -96 -30 60 100 55 -39 -106 -93 -11 76 89 22 -69 -109 -63 31 96 83 3 -77 -91 -24 72 111 71 -22 -89 -74 5 88 100 31 -63 -107 -64 25 89 72 -10 -92 -104 -42 52 95 55 -33 -98 -82 4 89 105 42 -50 -93 -49 42 106 90 5 -81 -98 -31 59 96 54 -41 -107 -92 -9 74 89 25 -67 -107 -63 30 100 86 6 -75 -91 -22 69 112 70 -22 -89 -77 3 86 100 28 -65 -109 -67 23 89 73 -11 -95 -108 -40 55 98 59 -32 -95 -78 6 90 107 41 -50 -92 -50 42 104 90 4 -80 -98 -33 57 98 52 -39 -108 -94 -11 73 91 26 -68 -106 -62 33 100 87 7 -75 -90 -22 70 112 70 -24 -89 -80 2 86 97 28 -65 -110 -70 24 88 73 -10 -92 -106 -39 54 101 60 -30 -96 -79 7 92 107 42 -51 -92 -51 41 104 86 2 -83 -99 -36 55 97 53 -41 -109 -93 -7 75 92 28 -63 -107 -60 34 101 90 7 -73 -88 -22 69 114 69 -24 -93 -81 1 82 93 26 -68 -110 -69 21 87 73 -10 -93 -104 -37 57 101 62 -29 -93 -75 10 94 107 42 -52 -95 -54 38 102 85 0 -84 -102 -38 54 94 51 -43 -107 -92 -10 75 91 28 -62 -102 -59 34 103 91 9 -75 -88 -22 70 110 67 -27 -94 -82 0 81 94 25 -65 -110 -71 22 87 73 -7 -92 -104 -35 58 105 63 -27 -90 -75 10 94 107 41 -50 -94 -52 39 100 84 -1 -88 -104 -40 52 94 52 -39 -108 -92 -7 77 93 31 -60 -102 -59 37 106 93 9 -74 -88 -23 68 110 68 -26 -95 -82 -3 78 92 25 -70 -111 -73 21 90 76 -4 -89 -102 -33 61 104 65 -26 -89 -74 10 93 107 42 -53 -95 -54 35 100 82 -3 -90 -103 -39 51 91 50 -41 -106 -93 -6 79 93 32 -61 -99 -54 38 105 92 9 -73 -87 -23 69 108 65 -31 -96 -86 -5 79 91 22 -69 -110 -70 21 89 78 -6 -88 -97 -33 62 105 66 -25 -88 -75 11 92 109 40 -53 -99 -59 34 99 79 -5 -90 -106 -40 51 94 48 -43 -104 -89 -7 80 97 32 -58 -99 -55 42 107 93 11 -74 -88 -24 68 106 63 -30 -99 -88 -7 77 90 22 -71 -113 -70 24 91 77 -5 -85 -98 -30 65 111 67 -23 -88 -73 10 93 105 40 -54 -100 -57 30 96 79 -6 -92 -108 -41 49 94 52 -40 -104 -88 -3 82 98 34 -56 -97 -53 40 108 93 8 -74 -91 -25 67 105 62 -34 -101 -88 -6 75 89 23 -68 -114 -71 23 91 79 -3 -84 -97 -29 67 110 69 -24 -89 -75 9 93 104 38 -57 -99 -61 29 95 78 -8 -93 -108 -41 50 93 52 -40 -103 -87 -2 83 101 35 -54 -93 -52 40 108 93 8 -74 -91 -25 65 103 60 -34 -103 -91 -7 74 87 22 -70 -111 -67 26 92 81 -2 -82 -94 -27 67 111 71 -21 -89 -72 9 91 104 36 -59 -103 -62 29 90 77 -7 -94 -108 -42 50 95 53 -36 -100 -84 0 86 102 38 -52 -95 -51 42 109 93 8 -76 -90 -28 63 101 58 -36 -105 -91 -9 74 88 20 -69 -109 -69 25 94 81 0 -80 -91 -24 68 112 71 -21 -88 -75 7 92 103 35 -59 -105 -64 27 89 74 -9 -93 -109 -42 52 95 56 -34 -101 -83 2 86 104 40 -54 -95 -49 43 108 93 7 -78 -95 -29 61 99 55 -37 -106 -92 -11 72 87 23 -68 -111 -66 28 96 84 3 -79 -91 -24 69 113 69 -21 -87 -75 5 89 101 33 -61 -104 -66 25 89 75 -9 -92 -107 -40 53 97 56 -35 -96 -81 1 89 105 39 -51 -93 -51 42 105 92 4 -80 -95 -33 60 100 55 -41 -106 -94 -9 74 87 22 -69 -107 -63 29 98 82 5 -77 -91 -23 70 112 70 -22 -88 -76 5 87 100 31 -63 -106 -67 25 89 73 -11 -94 -104 -42 54 98 57 -34 -96 -81 5 90 105 41 -50 -92 -50 40 106 88 5 -81 -97 -34 58 97 55 -42 -108 -92 -8 74 89 24 -68 -109 -60 30 99 88 6 -76 -89 -21 73 113 69 -25 -91 -76 4 85 98 30 -65 -108 -68 23 87 74 -11 -92 -106 -40 57 99 60 -32 -95 -77 5 91 108 41 -50 -93 -52 39 105 88 3 -82 -99 -35 56 96 52 -42 -108 -95 -11 74 90 26 -65 -107 -61 34 100 89 6 -76 -88 -21 71 113 69 -24 -91 -80 2 84 97 27 -66 -111 -69 23 87 73 -9 -91 -105 -37 57 102 58 -32 -94 -77 7 92 107 41 -51 -94 -52 40 104 87 2 -84 -103 -38 53 95 52 -41 -107 -93 -9 75 91 26 -65 -104 -59 33 103 91 9 -73 -88 -21 71 112 68 -25 -93 -81 0 82 93 27 -69 -111 -70 21 89 73 -9 -91 -105 -36 58 104 63 -29 -93 -76 9 92 109 41 -51 -94 -53 38 101 84 0 -86 -102 -38 54 93 50 -43 -106 -94 -9 75 93 28 -63 -101 -58 36 105 91 9 -73 -89 -20 71 111 65 -26 -96 -81 -2 79 92 23 -70 -111 -68 23 87 74 -7 -90 -105 -34 60 105 63 -26 -91 -72 11 92 107 41 -52 -94 -55 36 100 83 -2 -89 -104 -40 52 94 48 -43 -108 -90 -6 78 93 31 -61 -102 -55 38 105 92 11 -73 -88 -25 69 111 66 -29 -97 -83 -4 76 91 25 -67 -113 -70 21 88 74 -7 -88 -99 -33 62 106 65 -23 -88 -73 9 93 106 41 -52 -96 -56 33 98 83 -4 -89 -104 -42 49 92 50 -41 -105 -91 -6 79 96 31 -57 -97 -56 39 106 92 9 -71 -88 -23 69 108 64 -29 -99 -87 -4 76 90 22 -72 -111 -69 23 90 76 -4 -87 -100 -31 64 107 66 -24 -89 -74 10 93 106 39 -53 -97 -59 33 98 80 -5 -91 -104 -43 52 93 51 -40 -105 -88 -5 82 98 33 -56 -97 -53 40 108 93 9 -74 -88 -24 65 106 61 -30 -102 -87 -5 76 89 22 -70 -113 -71 25 91 79 -3 -85 -96 -30 64 110 69 -21 -88 -74 10 93 105 39 -54 -100 -58 32 97 77 -8 -91 -106 -42 51 93 51 -39 -105 -89 -3 83 101 35 -55 -94 -52 40 109 93 9 -72 -91 -24 64 105 61 -33 -103 -89 -7 76 87 22 -70 -115 -70 24 93 80 -3 -82 -95 -26 67 109 70 -23 -88 -75 10 92 104 36 -57 -102 -60 27 91 77 -8 -92 -107 -42 50 92 52 -38 -102 -86 -2 85 101 38 -53 -94 -52 43 109 92 8 -77 -92 -28 63 102 58 -35 -105 -89 -7 74 88 20 -70 -112 -68 26 93 81 -2 -79 -95 -25 68 112 69 -21 -88 -74 7 88 105 37 -59 -103 -63 25 91 74 -8 -94 -109 -41 53 95 56 -38 -100 -85 1 85 103 38 -52 -93 -51 42 106 92 6 -77 -93 -29 61 103 57 -37 -105 -89 -9 74 87 23 -69 -112 -66 27 95 83 3 -79 -93 -24 69 112 70 -21 -87 -73 8 90 101 34 -59 -105 -64 25 89 74 -9 -93 -108 -39 51 95 54 -33 -98 -83 2 88 104 40 -52 -93 -49 41 108 90 7 -77 -95 -30 61 101 58 -39 -106 -92 -12 74 87 22 -68 -109 -64 29 96 85 3 -77 -90 -23 70 113 69 -22 -88 -76 6 87 100 32 -63 -106 -69 23 90 74 -11 -93 -107 -41 55 97 57 -33 -98 -80 4 88 105 41 -49 -94 -49 42 107 91 4 -79 -97 -33 59 98 52 -41 -105 -93 -11 74 89 23 -68 -109 -64 30 100 87 4 -75 -88 -23 71 112 70 -22 -90 -77 4 86 99 30 -64 -106 -67 23 88 74 -10 -94 -105 -40 56 97 58 -33 -95 -80 5 90 106 43 -50 -91 -50 42 103 87 3 -82 -99 -35 55 94 54 -42 -107 -93 -9 72 90 27 -65 -106 -62 35 101 89 7 -76 -88 -23 71 113 69 -24 -90 -78 2 85 96 29 -66 -109 -68 22 89 72 -12 -91 -106 -39 57 102 59 -29 -93 -78 7 92 107 41 -51 -93 -51 41 104 88 3 -83 -99 -36 55 96 51 -41 -109 -94 -11 74 90 26 -63 -103 -61 34 103 89 7 -74 -87 -23 70 111 68 -25 -94 -81 1 82 94 29 -67 -110 -69 24 88 71 -10 -93 -104 -35 56 102 62 -29 -91 -77 9 93 106 40 -50 -95 -53 37 103 85 0 -85 -101 -38 54 93 50 -42 -108 -94 -9 75 93 29 -63 -103 -58 35 104 91 7 -74 -86 -21 69 110 66 -26 -94 -82 -1 81 94 26 -69 -112 -70 23 89 74 -9 -88 -102 -36 61 105 63 -27 -91 -75 8 95 107 41 -53 -95 -55 36 101 83 -1 -88 -104 -39 52 95 52 -44 -105 -92 -8 76 95 29 -61 -103 -58 35 104 91 9 -72 -86 -22 69 112 66 -29 -95 -84 0 81 91 25 -68 -112 -69 22 87 76 -7 -90 -101 -34 63 103 66 -25 -89 -74 9 95 107 43 -53 -98 -56 34 99 83 -4 -87 -105 -41 52 94 51 -43 -106 -91 -8 78 95 32 -60 -99 -53 41 105 94 9 -73 -87 -22 69 110 66 -29 -98 -85 -3 78 90 22 -71 -112 -71 23 89 77 -6 -88 -99 -31 62 107 66 -22 -88 -73 9 94 109 40 -54 -99 -58 34 97 80 -3 -89 -106 -41 50 93 51 -43 -105 -90 -6 81 98 33 -57 -99 -55 41 107 94 9 -73 -87 -25 66 107 65 -29 -100 -85 -6 76 89 22 -73 -113 -70 21 90 76 -5 -87 -97 -31 64 109 68 -24 -89 -73 12 92 107 39 -55 -98 -57 32 94 80 -6 -90 -109 -42 50 93 51 -40 -104 -90 -4 81 99 33 -55 -97 -52 42 108 94 10 -75 -89 -26 66 105 63 -34 -101 -89 -5 76 88 23 -71 -113 -69 23 92 78 -4 -82 -97 -29 67 110 71 -23 -87 -72 10 91 104 38 -56 -100 -61 29 93 75 -7 -93 -107 -39 49 95 51 -38 -104 -86 -3 82 101 37 -53 -96 -52 42 108 93 10 -74 -92 -26 63 105 59 -35 -103 -89 -7 75 89 22 -68 -111 -68 26 92 82 -1 -82 -95 -27 67 111 71 -22 -87 -73 9 92 104 36 -57 -104 -63 29 92 75 -10 -93 -107 -42 51 95 53 -37 -102 -83 -1 86 101 37 -52 -94 -53 43 108 91 9 -76 -91 -27 62 101 57 -36 -104 -93 -9 72 88 23 -71 -111 -69 26 93 83 -1 -81 -93 -26 70 112 70 -21 -89 -74 9 89 101 34 -61 -104 -63 28 90 74 -11 -94 -106 -41 51 94 55 -37 -100 -82 2 86 102 39 -52 -93 -50 42 107 91 7 -77 -93 -30 59 103 56 -36 -105 -93 -10 73 89 22 -70 -112 -66 28 96 83 1 -78 -91 -23 68 112 70 -22 -90 -74 7 88 100 32 -61 -106 -66 24 90 73 -10 -92 -108 -41 54 98 56 -35 -99 -81 4 89 106 41 -51 -93 -51 42 105 90 6 -79 -96 -32 57 98 54 -40 -106 -91 -9 76 89 23 -70 -110 -64 30 97 84 5 -78 -91 -23 70 113 71 -23 -89 -75 5 87 99 31 -62 -105 -66 22 89 73 -11 -92 -108 -42 54 97 56 -34 -97 -80 3 89 105 40 -52 -94 -52 39 107 90 7 -81 -97 -34 57 97 54 -40 -108 -92 -10 74 90 26 -67 -107 -64 31 98 86 5 -77 -90 -23 71 115 70 -23 -91 -77 5 84 97 30 -64 -109 -69 23 88 73 -8 -92 -107 -38 56 99 60 -29 -96 -79 7 91 106 41 -52 -93 -51 40 106 89 4 -82 -101 -34 56 95 53 -42 -107 -93 -10 75 91 28 -63 -105 -62 32 101 89 7 -75 -87 -20 69 112 69 -25 -93 -78 3 83 95 28 -67 -110 -69 21 88 72 -8 -89 -106 -39 56 103 61 -29 -92 -77 6 94 109 43 -50 -93 -54 39 103 87 1 -84 -103 -38 55 95 51 -42 -109 -91 -8 76 90 27 -63 -105 -59 33 103 89 9 -72 -88 -21 70 112 67 -25 -94 -81 1 81 96 27 -69 -112 -70 22 88 75 -9 -89 -103 -35 59 102 63 -30 -92 -77 9 94 108 42 -51 -95 -53 37 101 84 0 -87 -103 -40 53 95 52 -43 -109 -93 -7 76 92 30 -62 -101 -58 37 105 92 10 -73 -88 -20 72 112 67 -26 -95 -85 -3 80 93 25 -71 -112 -71 22 87 75 -7 -89 -103 -34 60 104 66 -24 -92 -73 11 93 108 41 -51 -96 -54 36 99 82 -2 -86 -104 -40 52 92 48 -41 -105 -92 -7 77 93 29 -60 -99 -55 39 108 92 10 -74 -88 -23 67 110 66 -27 -98 -84 -5 77 93 23 -70 -113 -70 22 88 75 -7 -87 -100 -32 61 108 66 -24 -89 -74 11 93 106 40 -52 -97 -55 35 97 82 -7 -90 -106 -40 50 93 51 -41 -107 -91 -6 80 94 33 -58 -97 -56 38 105 91 10 -73 -88 -23 68 108 63 -30 -98 -85 -6 79 91 24 -71 -114 -70 21 91 76 -5 -86 -98 -30 63 107 69 -23 -88 -73 8 91 105 38 -54 -97 -59 32 95 79 -5 -89 -106 -41 53 93 50 -42 -104 -89 -4 80 97 32 -55 -97 -52 42 107 94 9 -74 -90 -25 66 106 63 -33 -100 -89 -6 76 88 23 -71 -111 -70 23 92 77 -5 -85 -96 -29 65 107 68 -20 -90 -75 8 92 105 38 -54 -101 -61 30 94 78 -8 -91 -105 -41 51 92 51 -41 -104 -88 -2 83 101 33 -55 -97 -52 41 108 91 11 -76 -91 -24 63 104 62 -33 -102 -88 -8 73 88 20 -70 -112 -69 22 93 78 -2 -82 -97 -28 66 110 70 -20 -87 -73 9 93 107 36 -57 -101 -61 29 91 78 -9 -92 -107 -41 50 93 54 -39 -104 -86 0 84 101 37 -52 -95 -52 43 108 92 9 -77 -90 -26 63 101 59 -35 -105 -90 -8 73 89 22 -68 -112 -68 26 93 82 1 -80 -94 -26 69 111 69 -23 -91 -72 8 90 102 35 -59 -102 -63 27 91 75 -9 -93 -109 -42 50 96 53 -37 -99 -85 1 86 100 37 -52 -93 -51 42 107 93 7 -77 -95 -28 61 103 56 -36 -103 -91 -10 73 88 21 -69 -111 -67 27 95 82 2 -80 -93 -25 68 112 71 -20 -89 -74 10 89 103 34 -61 -106 -65 25 90 75 -12 -95 -108 -41 52 96 54 -34 -100 -83 1 88 105 42 -52 -94 -49 41 108 93 5 -77 -94 -30 61 100 56 -37 -106 -94 -11 74 90 22 -70 -108 -65 29 97 84 3 -78 -92 -24 69 111 71 -22 -88 -76 6 88 98 31 -62 -105 -68 24 88 73 -8 -93 -108 -42 52 98 57 -33 -99 -83 5 90 106 41 -50 -93 -51 39 106 91 6 -79 -96 -32 57 98 55 -39 -104 -92 -11 73 88 24 -68 -108 -64 29 97 86 5 -78 -90 -21 70 115 70 -22 -91 -77 5 86 99 30 -63 -108 -68 24 87 70 -9 -94 -105 -39 54 99 59 -32 -97 -78 6 91 106 40 -51 -95 -50 40 106 89 4 -81 -98 -35 57 95 51 -41 -108 -93 -9 74 90 27 -64 -106 -59 34 100 87 5 -76 -88 -23 72 112 70 -24 -89 -79 4 86 96 28 -66 -110 -68 23 88 73 -10 -91 -107 -40 55 100 59 -29 -92 -79 6 91 108 41 -50 -94 -52 40 103 88 2 -85 -102 -35 55 95 52 -41 -108 -92 -9 75 92 28 -65 -105 -60 33 102 88 8 -74 -88 -22 70 111 69 -25 -90 -79 2 84 95 28 -67 -110 -70 21 88 73 -10 -92 -103 -37 59 102 63 -28 -92 -77 6 94 107 41 -49 -94 -51 37 103 86 1 -85 -102 -37 53 94 51 -43 -108 -93 -9 76 92 27 -62 -102 -57 36 103 90 9 -74 -91 -22 69 111 66 -24 -94 -79 -2 81 93 25 -67 -110 -71 21 90 73 -10 -89 -104 -35 60 105 63 -27 -92 -75 12 92 108 41 -52 -95 -53 35 100 86 -1 -86 -102 -39 52 93 50 -40 -106 -91 -7 79 93 30 -61 -100 -58 38 105 92 9 -74 -89 -22 70 111 66 -28 -95 -81 -2 79 92 23 -69 -113 -70 22 88 74 -6 -90 -103 -33 62 106 66 -26 -91 -74 9 94 106 40 -53 -96 -55 34 100 84 -3 -87 -105 -39 51 93 49 -42 -109 -91 -5 79 96 32 -58 -98 -56 39 107 94 10 -72 -89 -23 68 109 66 -29 -99 -85 -5 77 89 21 -71 -114 -71 22 88 76 -7 -86 -99 -31 63 105 67 -25 -90 -72 11 92 109 39 -53 -100 -59 34 98 82 -5 -90 -106 -39 49 93 51 -42 -108 -90 -4 79 98 32 -57 -98 -53 40 107 93 12 -73 -89 -24 66 107 64 -31 -100 -85 -7 76 89 24 -69 -115 -70 26 93 78 -4 -86 -98 -30 64 108 67 -23 -88 -76 13 95 107 40 -55 -99 -60 33 95 79 -7 -92 -107 -43 50 92 51 -40 -105 -89 -2 82 99 36 -54 -96 -53 37 106 91 8 -73 -93 -26 66 107 61 -31 -101 -90 -7 76 88 24 -70 -111 -70 24 91 79 -3 -83 -97 -31 67 110 70 -24 -88 -72 9 91 105 37 -56 -101 -61 30 96 76 -7 -91 -107 -41 49 95 52 -38 -102 -87 -2 83 100 36 -53 -96 -54 40 108 93 7 -74 -91 -26 63 104 59 -35 -102 -89 -7 73 88 21 -71 -111 -69 24 94 80 -1 -82 -93 -26 68 112 69 -21 -88 -74 10 89 103 36 -58 -100 -62 28 92 74 -9 -93 -107 -41 51 95 53 -38 -104 -86 1 83 102 37 -51 -93 -53 42 109 95 9 -76 -94 -27 61 102 58 -36 -106 -92 -9 73 88 22 -69 -113 -67 25 95 83 0 -79 -93 -28 68 113 70 -22 -89 -73 8 90 102 35 -60 -103 -63 26 91 74 -11 -93 -109 -41 52 95 54 -37 -99 -83 2 87 103 40 -51 -92 -51 42 107 90 8 -78 -95 -30 60 101 57 -37 -103 -92 -9 74 87 22 -70 -110 -65 28 97 84 3 -79 -91 -25 69 111 71 -21 -90 -73 8 88 100 32 -60 -106 -67 24 90 74 -9 -93 -110 -41 53 97 55 -34 -97 -83 4 89 105 40 -50 -92 -51 40 107 91 7 -78 -95 -31 58 99 52 -39 -107 -92 -10 73 87 24 -68 -107 -64 31 97 87 6 -77 -91 -22 70 113 71 -22 -90 -77 4 86 100 31 -64 -108 -66 23 89 73 -10 -92 -107 -41 53 97 58 -32 -96 -81 3 91 105 41 -50 -93 -50 41 106 90 5 -83 -97 -32 57 97 53 -40 -107 -94 -10 73 86 25 -67 -106 -63 31 99 88 7 -75 -89 -21 69 112 70 -22 -93 -78 4 85 96 29 -62 -110 -68 24 88 74 -8 -90 -107 -39 55 100 59 -31 -94 -80 7 92 108 42 -48 -93 -50 40 105 89 4 -83 -100 -35 56 99 51 -41 -109 -93 -10 76 88 25 -65 -106 -62 33 100 89 7 -74 -88 -23 68 110 68 -22 -93 -80 3 83 96 27 -66 -110 -69 23 88 72 -10 -94 -105 -37 58 101 61 -29 -92 -78 8 91 108 44 -50 -93 -51 38 103 87 1 -83 -101 -37 55 95 53 -42 -106 -94 -10 74 91 25 -63 -104 -61 36 103 89 8 -73 -89 -23 70 112 67 -25 -95 -81 1 80 93 25 -66 -112 -69 23 87 72 -9 -91 -104 -36 56 103 64 -27 -91 -76 7 94 107 41 -50 -94 -53 36 103 84 0 -86 -102 -39 54 95 53 -44 -109 -91 -7 76 91 29 -60 -101 -58 36 105 90 9 -73 -87 -22 69 110 68 -24 -95 -81 1 79 93 25 -70 -112 -70 23 86 75 -8 -88 -101 -34 61 105 63 -25 -91 -75 9 94 107 40 -53 -96 -55 37 100 82 -2 -87 -106 -39 53 93 50 -43 -107 -92 -7 77 95 29 -60 -100 -55 40 106 93 9 -75 -88 -22 68 109 65 -29 -98 -86 -3 77 91 25 -69 -113 -70 22 87 76 -6 -89 -100 -33 62 107 67 -25 -91 -72 8 92 108 40 -54 -96 -56 31 99 81 -4 -88 -105 -41 50 93 52 -41 -106 -92 -7 80 95 32 -58 -99 -53 38 106 93 11 -75 -89 -23 65 108 63 -32 -98 -85 -5 77 91 23 -69 -113 -71 24 90 77 -6 -88 -101 -31 64 109 69 -23 -88 -74 11 92 107 41 -54 -97 -59 32 97 81 -7 -89 -105 -44 51 93 51 -41 -104 -90 -3 81 97 33 -58 -97 -54 41 107 94 12 -74 -90 -23 67 107 62 -31 -101 -87 -6 76 89 23 -71 -112 -71 24 91 78 -6 -84 -99 -28 65 110 66 -22 -89 -75 8 92 107 39 -55 -101 -58 31 96 79 -5 -90 -107 -41 51 94 51 -38 -104 -88 -3 82 100 36 -55 -94 -51 41 106 93 10 -73 -90 -25 67 105 62 -33 -102 -87 -7 74 87 23 -72 -111 -70 25 93 81 -1 -82 -95 -27 67 112 71 -22 -87 -72 10 92 104 38 -57 -102 -62 29 92 76 -9 -90 -108 -43 52 95 51 -40 -102 -85 0 84 101 37 -53 -96 -49 41 109 94 11 -75 -93 -28 62 103 60 -36 -103 -90 -7 76 89 22 -71 -113 -68 27 94 81 0 -80 -94 -25 69 112 68 -22 -87 -72 7 91 103 34 -60 -104 -65 28 93 74 -10 -92 -107 -42 52 95 55 -36 -101 -85 1 85 103 38 -51 -94 -49 42 107 93 7 -78 -93 -28 61 103 57 -37 -104 -92 -10 75 87 22 -70 -111 -69 27 97 82 1 -78 -93 -25 67 111 68 -21 -89 -73 7 89 104 33 -61 -104 -65 26 91 74 -9 -94 -108 -41 52 95 54 -35 -99 -83 3 88 103 40 -52 -93 -51 42 105 92 6 -78 -94 -31 60 99 54 -37 -107 -92 -11 73 87 23 -69 -110 -66 30 97 84 3 -78 -90 -22 70 113 69 -23 -88 -76 6 87 99 32 -61 -106 -66 25 90 75 -9 -93 -108 -40 53 97 57 -31 -99 -81 3 89 106 41 -50 -92 -52 43 107 89 6 -79 -96 -31 58 99 55 -40 -107 -93 -11 74 89 22 -67 -105 -65 30 99 87 4 -77 -89 -21 70 114 70 -24 -89 -75 6 84 99 32 -64 -107 -69 22 88 73 -9 -94 -108 -38 54 97 59 -32 -96 -79 6 90 105 41 -51 -93 -51 41 105 89 4 -81 -97 -35 55 97 56 -42 -107 -94 -9 75 89 26 -65 -106 -61 32 101 86 7 -76 -89 -22 70 112 69 -24 -92 -78 4 86 96 30 -64 -110 -69 23 87 73 -9 -92 -105 -38 55 99 59 -31 -93 -78 7 92 106 41 -50 -92 -54 40 105 87 5 -81 -101 -36 54 95 53 -42 -106 -93 -9 77 90 27 -63 -104 -59 36 102 90 7 -74 -90 -21 71 110 69 -26 -93 -79 3 83 95 28 -65 -110 -69 21 88 74 -10 -91 -102 -36 58 101 62 -28 -92 -74 7 93 107 40 -52 -93 -53 36 104 85 1 -85 -101 -37 54 96 51 -41 -108 -91 -10 75 92 28 -63 -103 -58 37 106 91 9 -73 -87 -22 70 112 69 -26 -94 -81 1 80 93 27 -67 -112 -71 24 87 75 -7 -89 -104 -35 58 103 64 -28 -90 -74 9 95 110 42 -51 -93 -55 35 103 84 0 -86 -101 -39 52 94 52 -44 -107 -92 -7 77 94 30 -60 -101 -55 38 105 91 10 -73 -89 -24 69 110 66 -27 -95 -83 -1 79 92 25 -68 -114 -70 21 88 74 -7 -90 -100 -33 61 104 65 -26 -90 -74 10 94 108 43 -51 -95 -55 35 100 82 -4 -90 -104 -39 50 94 51 -42 -108 -91 -6 79 95 30 -56 -100 -56 40 106 92 9 -74 -88 -22 68 110 64 -30 -98 -86 -5 76 90 24 -70 -113 -69 22 89 73 -7 -89 -98 -32 61 104 68 -23 -89 -73 10 94 108 40 -54 -97 -58 33 98 79 -4 -90 -104 -41 51 92 50 -41 -107 -88 -4 81 98 34 -57 -99 -54 40 107 92 10 -74 -89 -24 66 107 62 -33 -98 -87 -6 78 90 22 -71 -112 -69 23 90 77 -3 -86 -99 -29 64 109 69 -22 -87 -74 9 92 107 38 -55 -99 -58 31 95 79 -9 -92 -106 -40 52 93 50 -40 -105 -88 -5 82 98 35 -58 -98 -52 40 108 93 8 -72 -90 -26 65 106 60 -33 -100 -88 -7 76 90 23 -69 -112 -70 23 92 77 -3 -84 -95 -30 66 110 70 -25 -89 -74 11 93 106 39 -56 -100 -58 29 95 80 -7 -91 -106 -42 50 94 51 -38 -104 -87 -3 84 100 37 -54 -96 -50 40 108 92 9 -73 -91 -27 64 106 59 -35 -104 -90 -8 75 88 21 -71 -111 -68 25 93 81 -1 -81 -95 -27 68 113 69 -21 -89 -73 10 90 103 37 -58 -103 -63 29 92 76 -10 -91 -108 -41 52 94 52 -39 -102 -87 2 85 101 39 -53 -93 -52 41 110 93 10 -76 -92 -28 62 102 59 -37 -104 -92 -12 74 88 21 -69 -110 -66 26 95 80 3 -81 -93 -25 68 112 71 -22 -87 -72 8 89 101 35 -61 -106 -64 26 90 74 -10 -91 -108 -41 52 95 53 -37 -100 -83 3 86 103 39 -53 -94 -51 40 108 92 8 -77 -95 -30 61 101 55 -37 -104 -92 -9 74 87 22 -70 -110 -66 28 98 84 3 -81 -92 -25 68 113 70 -21 -90 -74 8 90 101 33 -61 -106 -63 27 88 75 -10 -94 -108 -41 54 96 56 -35 -98 -83 4 90 105 39 -51 -91 -52 39 107 90 4 -79 -95 -31 59 99 56 -39 -105 -92 -10 73 87 23 -67 -109 -66 29 98 86 6 -78 -90 -20 68 111 70 -21 -90 -75 4 87 99 31 -61 -109 -67 23 88 75 -10 -93 -107 -39 52 99 56 -35 -97 -80 4 90 105 41 -50 -93 -50 40 107 88 5 -79 -97 -34 57 96 54 -41 -108 -93 -10 74 88 25 -67 -106 -63 33 100 86 6 -75 -88 -24 71 111 70 -24 -91 -75 4 86 97 30 -63 -109 -69 25 88 72 -9 -92 -108 -38 55 99 60 -33 -93 -78 6 92 108 42 -51 -94 -52 39 103 89 2 -83 -97 -35 57 97 51 -40 -107 -92 -9 73 89 24 -66 -106 -61 32 102 88 6 -76 -88 -22 69 114 68 -25 -90 -79 3 84 94 28 -67 -112 -69 23 86 72 -11 -91 -105 -37 57 100 62 -31 -94 -78 7 91 108 41 -50 -94 -53 40 102 86 3 -83 -101 -37 54 94 50 -41 -108 -93 -10 74 92 27 -66 -104 -61 36 103 89 8 -74 -86 -23 71 112 69 -26 -94 -82 1 81 94 26 -68 -111 -72 23 87 73 -8 -91 -104 -34 58 103 62 -28 -91 -76 8 93 109 41 -52 -94 -53 39 102 87 -2 -87 -101 -36 53 93 52 -40 -109 -92 -7 76 93 29 -60 -101 -58 38 103 91 11 -72 -87 -22 72 112 66 -26 -95 -82 -1 79 90 25 -70 -112 -70 21 88 75 -8 -90 -102 -33 61 105 63 -26 -91 -75 8 94 108 43 -51 -94 -56 36 100 83 -2 -88 -104 -39 51 93 50 -42 -108 -91 -9 79 95 29 -61 -101 -57 35 106 91 10 -74 -87 -25 70 109 66 -28 -96 -83 -4 77 90 25 -70 -115 -71 22 88 76 -9 -86 -102 -32 61 107 65 -27 -89 -75 11 93 109 41 -51 -96 -57 34 99 81 -4 -89 -106 -41 51 92 51 -39 -106 -90 -6 81 97 31 -59 -98 -55 40 106 94 9 -73 -88 -22 68 108 65 -31 -98 -87 -6 77 90 22 -70 -114 -70 23 90 77 -5 -87 -99 -30 63 108 66 -22 -89 -74 11 93 108 39 -53 -96 -54 33 96 80 -4 -92 -106 -40 51 92 51 -40 -105 -87 -5 79 98 34 -57 -96 -53 39 109 94 11 -74 -88 -23 65 106 63 -34 -101 -87 -6 75 87 23 -71 -110 -70 23 90 77 -4 -83 -99 -28 65 108 71 -21 -88 -73 8 92 106 38 -56 -101 -62 31 95 78 -7 -91 -107 -43 50 94 53 -39 -104 -88 -3 83 101 36 -56 -95 -51 41 108 93 10 -76 -91 -26 65 106 59 -33 -101 -91 -8 74 89 22 -70 -112 -68 25 95 79 -2 -83 -95 -29 67 111 67 -23 -87 -74 10 93 105 38 -59 -102 -61 27 93 77 -7 -93 -108 -42 51 93 53 -39 -104 -86 1 85 102 37 -53 -94 -53 42 106 93 8 -74 -90 -28 62 104 58 -35 -103 -90 -10 73 90 22 -70 -112 -69 25 92 82 0 -84 -93 -26 68 111 70 -21 -87 -75 9 90 103 35 -59 -102 -62 25 89 75 -10 -92 -106 -41 50 95 54 -38 -100 -83 3 87 103 39 -53 -94 -50 41 107 91 9 -76 -94 -29 61 101 57 -37 -105 -92 -10 72 88 21 -70 -110 -67 29 96 83 1 -80 -91 -26 70 113 69 -22 -88 -75 7 89 103 35 -61 -106 -65 26 89 74 -9 -93 -107 -41 51 93 54 -37 -98 -83 1 87 105 38 -51 -93 -51 43 105 91 5 -78 -94 -31 58 100 56 -39 -106 -93 -10 74 88 23 -69 -109 -67 30 96 85 5 -77 -91 -21 70 113 73 -23 -88 -74 7 88 100 32 -62 -107 -67 25 88 72 -9 -94 -107 -39 51 97 56 -35 -98 -81 4 89 107 40 -49 -91 -52 41 105 91 6 -79 -98 -32 58 97 54 -39 -105 -92 -12 72 89 23 -68 -109 -64 31 99 87 4 -78 -90 -22 69 111 71 -22 -89 -77 3 84 99 32 -64 -108 -69 24 87 73 -9 -91 -107 -40 55 98 57 -33 -96 -79 5 92 105 42 -50 -94 -53 41 104 90 4 -81 -99 -36 55 97 52 -41 -106 -93 -10 75 90 25 -67 -107 -60 32 100 88 7 -75 -88 -22 71 112 71 -25 -90 -78 2 84 97 28 -64 -110 -70 24 88 74 -7 -93 -106 -40 55 100 61 -30 -94 -76 9 91 108 42 -49 -92 -51 38 107 88 2 -85 -100 -35 56 95 53 -41 -108 -96 -9 75 89 26 -65 -106 -60 34 102 90 9 -74 -88 -22 71 112 69 -25 -91 -78 4 82 95 28 -66 -112 -71 20 87 73 -10 -90 -105 -35 56 100 62 -27 -92 -76 7 92 108 43 -51 -91 -51 38 102 86 -1 -84 -102 -38 52 96 51 -42 -107 -94 -8 76 91 27 -61 -103 -60 36 104 91 10 -74 -89 -23 70 111 69 -25 -93 -82 -2 80 94 27 -69 -111 -69 22 87 74 -10 -91 -103 -36 60 104 63 -28 -90 -76 9 93 108 42 -52 -95 -53 35 100 84 -1 -86 -103 -38 52 94 51 -43 -107 -89 -8 75 93 30 -60 -103 -58 40 105 92 10 -73 -88 -22 70 110 66 -28 -94 -85 -2 77 92 25 -69 -112 -70 24 89 75 -8 -89 -102 -34 60 106 63 -24 -90 -74 9 93 107 42 -52 -96 -55 35 98 84 -3 -87 -104 -40 50 92 51 -42 -107 -89 -5 78 96 30 -58 -99 -55 40 107 92 10 -75 -86 -22 70 108 66 -29 -97 -85 -1 79 90 22 -68 -114 -70 22 88 78 -6 -87 -101 -30 64 107 67 -23 -90 -75 10 93 107 41 -53 -99 -57 34 97 80 -5 -90 -107 -40 50 93 50 -40 -104 -88 -6 80 96 33 -57 -98 -53 39 108 93 10 -74 -90 -24 66 108 64 -31 -98 -88 -6 78 91 24 -71 -114 -69 22 89 78 -2 -86 -99 -31 64 107 68 -25 -89 -73 10 92 107 39 -56 -100 -59 33 97 80 -7 -91 -107 -41 52 92 52 -40 -101 -89 -3 81 98 35 -56 -97 -53 39 109 93 10 -73 -89 -25 65 106 62 -33 -99 -89 -6 74 89 21 -70 -112 -69 25 91 78 -4 -84 -97 -28 67 111 68 -22 -87 -74 11 93 106 37 -54 -102 -61 30 94 78 -8 -91 -106 -42 50 94 53 -39 -104 -87 -2 83 100 38 -54 -96 -52 42 106 93 10 -76 -91 -27 66 104 59 -36 -104 -90 -8 74 89 23 -72 -111 -68 25 93 81 -1 -82 -94 -27 68 112 69 -21 -87 -73 9 91 105 34 -58 -100 -61 29 95 77 -9 -92 -107 -41 51 94 54 -37 -102 -85 1 84 102 36 -53 -94 -50 42 108 93 9 -75 -91 -28 63 103 59 -36 -106 -92 -9 74 88 22 -68 -111 -68 27 93 82 1 -79 -94 -25 67 112 70 -23 -89 -74 9 89 103 33 -61 -105 -64 26 91 75 -8 -93 -109 -42 51 95 54 -36 -101 -86 2 88 104 39 -52 -93 -51 40 108 92 9 -76 -92 -29 60 101 57 -39 -107 -93 -10 72 86 22 -69 -109 -66 28 94 82 4 -79 -91 -22 68 112 70 -24 -89 -76 8 88 102 33 -62 -105 -66 25 88 74 -10 -93 -109 -40 52 96 55 -36 -98 -82 2 90 104 39 -53 -92 -50 41 107 91 5 -80 -95 -32 59 100 55 -37 -107 -93 -12 73 89 24 -68 -109 -64 30 97 85 4 -77 -90 -23 71 111 70 -22 -90 -75 5 87 100 33 -62 -109 -66 23 90 73 -9 -93 -108 -39 52 96 58 -32 -95 -80 6 89 108 41 -49 -93 -49 41 105 89 5 -81 -95 -33 59 98 53 -41 -107 -93 -11 76 89 24 -68 -106 -61 31 100 89 5 -76 -89 -22 70 114 70 -23 -92 -76 5 84 99 29 -64 -106 -67 21 88 73 -8 -91 -105 -40 55 99 60 -30 -95 -76 5 91 109 42 -48 -92 -49 39 104 87 1 -83 -100 -34 56 94 52 -40 -104 -94 -10 72 90 25 -64 -104 -60 36 102 88 6 -75 -89 -22 69 112 68 -23 -92 -79 2 84 95 26 -67 -111 -68 22 90 73 -9 -92 -105 -39 57 102 61 -28 -92 -77 8 93 107 41 -52 -94 -54 38 103 88 1 -84 -101 -37 53 94 50 -40 -107 -92 -10 75 92 27 -63 -104 -59 34 104 90 9 -74 -88 -23 67 112 69 -25 -93 -81 -1 80 96 28 -66 -114 -69 23 87 74 -10 -92 -107 -34 59 101 63 -28 -92 -75 8 93 108 43 -51 -94 -53 38 103 83 0 -89 -103 -37 52 95 51 -42 -109 -92 -8 79 93 28 -61 -101 -57 37 104 90 9 -73 -88 -23 68 110 66 -28 -95 -82 -1 78 93 24 -70 -112 -70 22 87 74 -8 -89 -103 -34 59 105 64 -28 -91 -73 10 94 107 43 -51 -95 -55 35 99 85 -5 -87 -104 -39 52 93 51 -42 -106 -91 -7 77 93 31 -61 -100 -57 37 106 92 9 -74 -88 -23 69 110 66 -27 -96 -84 -3 78 91 24 -71 -112 -69 21 88 74 -7 -89 -99 -34 62 106 66 -26 -88 -75 11 94 108 40 -53 -96 -56 32 97 81 -3 -90 -104 -41 52 93 49 -43 -105 -91 -6 81 95 34 -58 -100 -55 39 107 93 11 -72 -89 -24 67 108 65 -31 -100 -85 -4 77 89 21 -71 -113 -71 24 90 75 -5 -85 -100 -29 62 108 67 -23 -88 -73 11 92 107 39 -53 -98 -58 33 96 80 -8 -89 -106 -43 52 91 51 -42 -104 -91 -7 81 98 33 -56 -97 -53 41 108 93 10 -74 -88 -26 66 107 61 -33 -101 -88 -5 75 88 22 -71 -114 -69 26 90 78 -2 -85 -97 -29 67 108 69 -23 -88 -74 9 92 107 40 -56 -100 -59 30 94 79 -7 -92 -108 -41 50 93 50 -40 -103 -87 -2 83 100 35 -56 -96 -52 40 107 95 9 -74 -90 -26 63 105 60 -34 -99 -89 -7 76 87 22 -71 -111 -67 24 93 80 0 -84 -97 -27 68 111 69 -22 -88 -72 9 91 104 38 -59 -101 -61 31 92 76 -10 -92 -106 -42 49 93 54 -39 -102 -86 -2 84 102 37 -55 -95 -50 42 106 90 9 -77 -91 -26 64 103 58 -36 -104 -90 -9 73 88 23 -70 -111 -67 25 92 81 1 -82 -94 -26 67 111 70 -22 -88 -74 7 91 104 36 -59 -102 -62 28 92 74 -8 -93 -105 -44 52 93 52 -36 -101 -84 1 85 103 39 -52 -93 -49 41 107 94 9 -76 -92 -29 60 102 58 -37 -104 -92 -9 73 88 22 -69 -111 -67 27 96 83 3 -80 -92 -26 70 113 71 -22 -87 -76 8 90 103 34 -59 -106 -64 26 92 74 -10 -93 -107 -40 52 95 56 -36 -99 -85 3 86 104 40 -52 -93 -50 44 107 91 7 -77 -95 -31 60 101 56 -38 -107 -93 -11 74 87 23 -68 -110 -65 29 96 85 2 -78 -91 -24 70 114 69 -24 -89 -76 6 88 100 33 -61 -108 -67 22 91 75 -9 -91 -106 -41 54 98 56 -32 -97 -81 3 90 105 41 -53 -94 -51 41 106 90 6 -80 -96 -31 59 99 53 -38 -107 -91 -9 75 88 24 -66 -108 -63 31 100 86 3 -76 -88 -22 70 113 72 -24 -90 -76 4 86 98 30 -64 -107 -68 23 89 73 -10 -93 -106 -40 54 101 57 -32 -96 -81 4 88 105 41 -50 -93 -52 40 107 89 2 -82 -97 -35 56 98 52 -39 -108 -94 -8 72 89 26 -64 -105 -62 31 101 88 7 -76 -89 -21 72 112 71 -23 -91 -79 2 84 97 29 -66 -109 -70 22 88 73 -10 -91 -105 -38 56 99 60 -30 -95 -78 8 91 108 41 -49 -95 -53 39 105 87 2 -85 -97 -38 55 93 52 -41 -105 -93 -8 74 91 26 -64 -105 -58 34 103 89 8 -75 -89 -23 70 112 70 -23 -94 -81 3 83 93 28 -69 -110 -71 22 88 74 -9 -91 -105 -38 58 102 61 -30 -93 -78 9 93 107 41 -50 -93 -53 38 104 85 1 -84 -101 -37 52 95 51 -41 -107 -93 -7 77 93 27 -61 -103 -58 35 103 90 10 -74 -89 -22 68 111 67 -25 -94 -83 0 82 94 27 -70 -112 -70 24 88 74 -10 -92 -104 -33 60 102 64 -27 -91 -74 9 94 108 41 -51 -96 -54 37 101 85 -5 -86 -102 -40 52 95 51 -44 -109 -94 -9 78 93 29 -63 -101 -58 37 106 93 9 -73 -87 -22 70 110 67 -27 -95 -83 -1 79 91 23 -69 -114 -70 22 89 74 -9 -88 -101 -33 62 105 64 -26 -90 -73 9 93 109 41 -52 -96 -56 37 98 83 -3 -88 -103 -41 52 93 51 -43 -107 -91 -6 79 94 29 -59 -100 -54 39 108 93 10 -75 -87 -22 67 109 64 -30 -98 -84 -5 77 89 23 -71 -111 -71 22 89 76 -5 -86 -99 -33 64 108 67 -23 -89 -73 10 92 107 40 -53 -98 -55 36 97 82 -4 -91 -105 -42 50 93 50 -41 -108 -89 -5 82 96 32 -58 -99 -54 39 107 93 10 -74 -87 -25 68 107 64 -32 -97 -87 -6 76 91 21 -70 -112 -70 22 90 78 -4 -85 -98 -28 65 109 67 -23 -88 -74 11 91 107 40 -54 -100 -58 33 94 78 -8 -92 -106 -42 49 93 50 -42 -105 -90 -2 81 100 35 -56 -96 -52 41 106 92 8 -74 -90 -25 66 108 61 -32 -101 -88 -7 76 89 23 -71 -111 -70 24 90 78 -3 -84 -97 -29 63 111 69 -23 -89 -73 10 91 106 36 -57 -101 -59 30 95 78 -7 -92 -109 -41 50 94 51 -38 -104 -88 0 86 101 34 -53 -97 -52 42 108 93 9 -75 -90 -26 63 105 60 -34 -103 -89 -9 74 89 22 -69 -111 -68 24 93 80 -1 -81 -95 -28 67 113 68 -22 -88 -74 10 91 104 36 -58 -102 -63 29 92 75 -8 -90 -108 -43 50 94 54 -38 -101 -87 -1 85 102 38 -52 -92 -50 42 107 93 8 -75 -92 -28 64 102 58 -35 -103 -90 -7 73 88 22 -70 -113 -67 27 95 82 0 -80 -94 -26 67 111 71 -21 -88 -73 7 91 105 35 -60 -104 -65 26 91 74 -12 -94 -107 -43 52 96 53 -36 -99 -83 1 87 103 39 -52 -93 -50 43 106 90 6 -77 -94 -31 58 101 55 -36 -106 -93 -11 73 88 24 -68 -110 -64 29 97 84 3 -80 -92 -25 68 114 71 -24 -90 -75 7 89 101 32 -62 -107 -66 27 90 72 -11 -96 -106 -41 53 96 57 -35 -100 -83 2 89 103 42 -52 -92 -50 42 105 92 5 -78 -95 -35 58 99 55 -39 -106 -93 -9 69 90 21 -68 -108 -65 29 98 84 4 -77 -92 -22 71 114 73 -22 -90 -77 5 87 98 31 -62 -107 -66 22 88 75 -10 -93 -107 -40 55 99 58 -32 -96 -79 4 90 105 42 -52 -92 -49 41 106 90 5 -81 -96 -34 58 97 54 -42 -108 -93 -10 74 89 23 -66 -107 -62 33 100 88 8 -73 -90 -21 71 113 70 -24 -92 -79 5 85 98 29 -65 -110 -69 24 90 74 -8 -92 -106 -38 56 100 58 -33 -97 -78 8 91 106 41 -49 -94 -51 41 105 87 3 -82 -98 -37 54 96 52 -42 -109 -92 -9 74 91 24 -63 -104 -62 33 101 89 7 -74 -88 -21 70 113 71 -24 -93 -78 5 82 96 27 -66 -110 -70 22 88 74 -9 -92 -104 -38 56 100 61 -29 -93 -78 9 93 109 40 -52 -95 -52 39 102 86 3 -84 -102 -37 53 95 49 -41 -109 -93 -9 75 90 24 -64 -105 -60 33 103 92 7 -73 -89 -19 68 111 68 -25 -95 -79 0 81 95 27 -68 -112 -70 24 86 73 -9 -91 -105 -35 58 103 63 -28 -90 -74 10 93 109 43 -50 -94 -52 36 100 85 -1 -86 -103 -38 52 93 50 -41 -108 -93 -10 76 91 30 -62 -102 -58 38 105 93 7 -75 -88 -22 70 109 66 -27 -96 -82 -2 81 92 23 -70 -112 -71 23 88 76 -7 -90 -104 -34 62 105 65 -27 -91 -75 9 93 108 42 -52 -95 -55 35 100 83 -1 -88 -104 -39 50 93 52 -41 -107 -91 -7 76 94 29 -59 -100 -57 39 107 91 11 -73 -88 -22 68 108 67 -28 -97 -84 -2 77 93 25 -69 -113 -70 22 89 74 -7 -86 -100 -31 61 105 66 -24 -90 -73 10 93 106 39 -53 -97 -56 35 98 83 -5 -91 -107 -41 51 92 51 -43 -108 -91 -7 80 97 33 -58 -99 -55 38 106 94 12 -74 -90 -22 68 107 62 -30 -98 -86 -5 77 90 24 -70 -111 -69 22 89 75 -6 -87 -99 -30 63 108 67 -22 -89 -74 10 94 107 40 -52 -98 -58 34 96 79 -4 -91 -107 -40 51 91 52 -41 -105 -88 -4 82 98 35 -56 -97 -52 41 110 93 9 -72 -89 -23 67 107 62 -32 -101 -88 -5 74 89 24 -70 -112 -70 22 91 78 -2 -84 -96 -29 65 108 68 -21 -88 -74 9 93 106 39 -57 -100 -60 29 93 79 -7 -92 -108 -41 50 92 51 -39 -102 -88 -2 84 99 37 -55 -96 -52 41 107 93 10 -73 -89 -25 64 103 62 -34 -101 -89 -7 75 88 22 -73 -112 -69 22 92 80 -2 -83 -97 -27 66 110 71 -23 -88 -74 9 91 105 37 -59 -101 -60 28 93 75 -7 -93 -107 -42 50 95 55 -39 -101 -84 -2 83 100 36 -53 -93 -52 43 107 92 10 -76 -92 -26 63 104 59 -34 -103 -87 -10 74 87 24 -70 -111 -68 27 97 79 -1 -81 -95 -25 69 112 70 -22 -89 -75 8 90 103 37 -59 -103 -63 27 91 76 -8 -93 -110 -43 50 93 52 -38 -100 -85 2 84 103 39 -52 -93 -51 42 108 92 8 -77 -93 -31 61 102 59 -38 -105 -91 -9 74 88 21 -68 -111 -64 29 95 85 2 -81 -93 -22 70 114 72 -22 -88 -74 8 87 101 35 -62 -107 -66 24 89 74 -11 -92 -108 -39 52 96 56 -36 -99 -81 3 88 104 41 -52 -94 -51 41 105 92 6 -77 -94 -31 59 99 55 -39 -105 -92 -9 72 86 24 -70 -109 -64 28 97 83 4 -78 -92 -24 69 113 70 -21 -89 -76 6 87 101 32 -63 -107 -68 24 89 75 -10 -93 -108 -41 53 96 58 -34 -97 -81 3 90 105 40 -50 -94 -50 41 106 90 5 -80 -95 -31 57 98 54 -40 -106 -93 -9 73 87 23 -66 -110 -63 31 98 85 5 -77 -90 -22 70 112 71 -25 -90 -77 5 85 98 31 -64 -106 -67 25 88 74 -11 -93 -105 -38 54 97 59 -32 -93 -78 5 90 107 40 -51 -95 -51 41 107 89 3 -82 -100 -34 56 97 51 -40 -107 -92 -11 74 90 25 -65 -106 -64 32 102 88 7 -76 -88 -22 70 114 70 -22 -92 -80 4 84 97 29 -66 -109 -69 21 88 74 -10 -91 -106 -39 55 101 59 -32 -92 -80 7 90 106 40 -50 -94 -50 40 103 88 1 -83 -100 -36 55 94 51 -41 -108 -93 -9 74 91 27 -67 -103 -60 36 102 90 9 -75 -88 -23 71 113 68 -24 -92 -80 1 82 95 28 -67 -110 -70 22 87 73 -10 -89 -106 -37 57 102 61 -27 -91 -76 8 93 107 42 -52 -93 -53 37 104 86 1 -84 -102 -38 54 93 53 -42 -106 -94 -8 75 92 28 -64 -103 -58 34 102 90 8 -74 -87 -24 71 112 67 -26 -94 -81 -2 81 93 24 -70 -112 -69 23 89 76 -8 -89 -104 -36 59 103 66 -28 -90 -75 9 94 108 40 -52 -94 -52 37 100 85 -3 -85 -102 -39 52 93 52 -41 -106 -93 -7 78 94 32 -60 -101 -55 38 105 92 9 -72 -88 -22 68 109 66 -26 -97 -81 -1 80 93 23 -70 -111 -70 23 88 74 -8 -88 -101 -35 60 104 64 -26 -90 -76 11 94 107 39 -52 -96 -57 35 98 84 -4 -91 -104 -40 51 93 51 -41 -106 -92 -6 78 96 31 -60 -99 -55 40 106 93 11 -74 -89 -23 68 110 65 -30 -97 -85 -3 78 92 24 -69 -113 -71 21 89 76 -7 -87 -101 -32 61 107 68 -23 -90 -73 10 94 105 38 -54 -97 -56 32 98 82 -4 -91 -105 -41 52 93 52 -42 -106 -89 -6 80 98 31 -57 -99 -55 41 107 94 10 -76 -89 -25 67 107 64 -33 -99 -86 -6 78 88 22 -70 -113 -69 22 88 78 -5 -86 -99 -29 66 109 67 -22 -89 -74 10 92 105 39 -56 -100 -58 30 96 79 -6 -91 -107 -40 51 94 50 -40 -105 -86 -4 82 99 33 -56 -97 -51 40 108 94 8 -72 -88 -24 66 106 63 -32 -100 -88 -6 74 90 22 -68 -113 -69 24 90 78 -4 -83 -96 -28 65 111 68 -21 -88 -73 10 92 105 37 -57 -99 -58 30 91 78 -7 -93 -106 -41 48 93 51 -39 -105 -85 0 82 99 37 -55 -95 -55 42 108 93 10 -75 -91 -28 65 105 59 -35 -104 -88 -7 74 86 23 -71 -112 -71 26 94 81 0 -82 -94 -27 66 110 68 -22 -86 -74 9 90 104 36 -57 -102 -63 28 93 78 -7 -91 -109 -41 52 94 52 -37 -101 -85 0 85 101 37 -53 -95 -51 42 108 93 8 -77 -91 -28 61 103 57 -37 -105 -91 -9 74 88 22 -70 -111 -67 26 96 82 2 -80 -94 -24 69 111 72 -23 -88 -75 8 89 102 36 -60 -102 -65 27 91 76 -10 -94 -107 -42 53 96 54 -35 -102 -84 1 87 104 39 -52 -93 -51 43 106 90 9 -77 -95 -27 62 102 55 -37 -105 -91 -10 72 87 23 -69 -110 -67 27 97 82 3 -79 -91 -24 69 114 70 -22 -88 -75 6 88 101 32 -63 -105 -65 26 90 74 -10 -93 -107 -39 52 96 55 -35 -100 -81 2 89 104 40 -52 -94 -50 41 108 92 6 -80 -96 -30 58 99 53 -41 -106 -93 -10 73 88 23 -67 -110 -63 30 99 84 3 -78 -91 -23 69 113 69 -21 -89 -77 5 86 100 32 -63 -108 -65 25 88 74 -9 -93 -107 -41 54 98 55 -33 -96 -79 5 90 105 42 -50 -93 -49 40 105 90 4 -79 -96 -33 56 99 54 -41 -109 -94 -10 74 90 23 -66 -106 -63 32 100 86 3 -76 -90 -21 71 115 70 -21 -89 -77 4 86 98 32 -65 -109 -69 23 90 73 -11 -93 -105 -38 55 99 60 -31 -95 -77 8 93 106 43 -51 -95 -53 39 105 89 4 -83 -99 -35 56 95 53 -41 -111 -92 -8 73 90 26 -64 -104 -59 32 102 88 8 -75 -89 -21 70 111 69 -24 -92 -80 2 85 97 28 -68 -110 -69 22 89 74 -9 -92 -107 -37 55 103 61 -29 -93 -78 8 92 109 41 -51 -93 -52 38 104 88 1 -84 -102 -37 55 97 52 -42 -107 -94 -9 76 91 27 -64 -103 -60 35 105 90 9 -73 -86 -21 69 113 69 -25 -95 -81 1 82 94 27 -68 -113 -71 24 88 73 -8 -93 -106 -35 59 103 64 -27 -92 -76 10 93 108 41 -52 -94 -54 39 102 85 1 -85 -104 -37 52 92 51 -41 -107 -92 -7 76 91 28 -63 -101 -57 36 105 92 8 -75 -89 -21 71 111 68 -27 -95 -82 -1 80 91 25 -69 -113 -72 22 88 75 -7 -89 -103 -35 62 103 64 -26 -90 -75 11 93 107 42 -51 -95 -56 36 100 84 -2 -87 -104 -38 51 94 52 -40 -107 -91 -6 77 96 30 -61 -99 -57 40 106 92 11 -73 -88 -22 68 110 65 -29 -96 -85 -2 80 93 23 -69 -112 -70 22 88 76 -7 -87 -100 -31 62 107 65 -23 -89 -75 10 91 106 39 -53 -95 -56 34 99 82 -6 -90 -106 -40 52 94 49 -42 -107 -92 -5 81 94 32 -56 -99 -54 39 107 92 11 -74 -87 -24 66 109 64 -31 -99 -88 -6 77 91 21 -69 -113 -71 23 88 77 -6 -86 -98 -31 63 107 68 -23 -89 -73 9 91 108 40 -54 -96 -58 33 96 79 -6 -90 -106 -43 49 92 51 -42 -105 -90 -3 82 96 35 -55 -96 -53 41 107 93 12 -75 -89 -24 67 106 59 -33 -101 -86 -6 74 91 22 -72 -113 -69 22 91 77 -3 -84 -99 -29 66 109 68 -22 -89 -74 10 94 105 38 -55 -100 -59 30 93 78 -6 -91 -108 -43 51 91 53 -39 -105 -88 -3 83 101 35 -55 -96 -52 41 107 93 10 -73 -93 -25 64 105 60 -33 -102 -89 -10 75 89 21 -72 -112 -68 26 91 78 -1 -84 -95 -27 66 110 70 -22 -88 -72 9 91 105 38 -59 -101 -62 29 92 77 -9 -91 -109 -43 51 93 49 -38 -103 -86 -1 84 101 35 -54 -94 -52 42 109 93 11 -74 -90 -28 62 104 58 -35 -103 -90 -8 71 88 22 -72 -110 -66 26 93 81 -1 -82 -93 -24 67 111 68 -22 -88 -75 8 90 104 34 -58 -102 -62 27 92 75 -9 -94 -106 -43 51 95 55 -36 -101 -85 1 86 104 39 -51 -93 -50 43 109 95 9 -78 -95 -26 63 104 57 -38 -106 -90 -9 74 88 22 -68 -111 -66 29 95 83 1 -78 -93 -25 69 113 70 -23 -90 -74 7 88 102 33 -61 -106 -66 26 91 74 -11 -93 -107 -42 50 97 57 -36 -100 -83 3 88 105 41 -51 -92 -51 40 105 90 6 -77 -95 -30 59 100 56 -38 -107 -93 -11 72 89 22 -67 -110 -66 29 97 85 4 -78 -92 -24 72 113 70 -21 -89 -76 6 89 101 32 -62 -106 -65 25 89 75 -8 -95 -108 -42 52 96 55 -33 -98 -80 5 89 105 41 -51 -94 -52 39 105 91 4 -79 -96 -33 56 99 53 -39 -107 -92 -8 73 88 23 -67 -107 -64 30 98 86 5 -77 -88 -23 69 113 69 -23 -90 -77 5 85 99 29 -63 -108 -68 23 88 73 -10 -92 -106 -39 55 99 56 -32 -96 -79 5 93 107 41 -51 -93 -51 40 106 90 3 -82 -99 -35 57 98 53 -38 -107 -93 -10 74 90 26 -65 -106 -61 33 101 88 8 -77 -88 -21 70 113 69 -24 -93 -78 2 85 98 27 -67 -108 -68 23 86 74 -10 -91 -105 -42 58 99 60 -31 -94 -80 7 92 107 41 -51 -94 -53 38 103 86 3 -84 -99 -36 55 94 52 -40 -109 -92 -10 74 90 27 -63 -103 -59 35 101 89 6 -75 -88 -20 70 110 68 -24 -91 -82 1 82 94 27 -68 -109 -71 21 89 74 -9 -92 -103 -38 56 102 62 -27 -92 -76 8 92 107 43 -50 -94 -52 38 102 86 0 -86 -102 -38 54 94 52 -41 -108 -93 -8 75 92 29 -63 -104 -58 34 103 91 8 -74 -88 -23 70 110 69 -25 -94 -83 -1 80 93 24 -68 -112 -69 22 89 74 -8 -90 -103 -34 60 104 64 -26 -90 -75 8 93 106 42 -52 -95 -56 37 99 86 -2 -87 -103 -38 50 93 51 -43 -109 -93 -7 78 95 29 -61 -101 -57 34 104 91 9 -73 -89 -22 71 110 66 -28 -95 -84 -3 79 91 27 -68 -112 -70 22 88 75 -7 -90 -101 -34 60 104 66 -27 -90 -74 9 93 107 41 -51 -98 -53 34 99 82 -2 -88 -104 -40 52 92 51 -43 -107 -91 -7 77 94 31 -60 -99 -56 39 106 91 8 -74 -89 -24 67 108 63 -30 -97 -86 -3 76 90 23 -69 -113 -72 20 89 77 -6 -89 -100 -31 63 107 67 -25 -88 -74 9 92 107 40 -55 -97 -57 32 98 80 -4 -91 -106 -42 52 91 51 -40 -107 -90 -8 81 97 32 -57 -98 -54 41 106 94 9 -75 -90 -24 66 107 63 -30 -101 -88 -5 76 88 21 -74 -112 -70 24 89 76 -5 -85 -98 -28 65 109 68 -25 -89 -73 12 93 107 38 -55 -101 -58 29 95 78 -6 -90 -107 -41 50 95 49 -39 -105 -88 -3 82 99 33 -58 -96 -53 41 108 92 8 -74 -90 -25 65 103 63 -33 -103 -90 -6 75 87 22 -72 -112 -70 24 91 77 -4 -82 -95 -27 68 114 70 -24 -87 -73 10 92 103 37 -58 -101 -58 31 94 75 -8 -92 -107 -41 49 95 50 -41 -103 -85 2 85 100 35 -54 -93 -50 42 109 94 7 -75 -90 -26 64 101 58 -39 -105 -89 -6 74 88 20 -71 -111 -65 27 93 80 -2 -82 -92 -23 69 110 68 -23 -88 -71 11 90 100 31 -61 -104 -61 28 91 72 -13 -95 -109 -40 53 95 53 -37 -100 -81 4 88 101 37 -52 -91 -48 43 107 90 5 -75 -92 -27 63 99 53 -40 -105 -89 -7 72 85 19 -72 -106 -62 32 96 82 1 -76 -88 -20 71 113 67 -23 -89 -70 9 86 99 28 -64 -106 -63 27 87 69 -12 -93 -105 -36 52 95 54 -34 -96 -78 8 90 103 37 -49 -88 -44 43 104 87 2 -79 -93 -31 57 94 47 -42 -105 -90 -6 73 84 21 -67 -102 -57 34 99 84 5 -73 -84 -17 70 109 67 -24 -88 -73 7 82 90 26 -66 -105 -67 22 83 68 -11 -91 -101 -35 55 96 55 -30 -90 -72 11 89 101 39 -48 -89 -46 38 99 81 -1 -82 -96 -35 52 88 46 -42 -103 -88 -9 69 84 24 -61 -98 -53 36 99 87 8 -68 -81 -19 67 105 64 -26 -88 -77 0 76 86 21 -65 -107 -68 21 82 69 -9 -85 -95 -32 57 99 62 -24 -84 -68 10 89 102 41 -45 -87 -53 31 92 77 -2 -83 -99 -38 49 86 47 -40 -104 -87 -6 74 90 31 -55 -94 -54 36 102 92 12 -66 -82 -22 63 103 63 -28 -93 -81 -7 70 84 23 -68 -109 -68 19 84 74 -1 -81 -96 -33 58 102 67 -18 -82 -71 7 89 103 43 -50 -95 -60 27 91 76 -4 -87 -105 -45 45 92 52 -37 -101 -89 -5 78 98 37 -48 -94 -54 38 105 93 12 -71 -90 -30 61 102 61 -32 -101 -92 -11 70 87 21 -69 -110 -71 23 91 82 4 -80 -95 -30 68 111 71 -18 -85 -74 8 89 103 38 -57 -104 -66 24 90 75 -8 -94 -110 -43 50 96 54 -35 -100 -85 3 87 106 41 -50 -91 -49 42 107 92 7 -77 -94 -29 60 99 56 -40 -109 -94 -9 75 88 20 -68 -111 -64 30 98 85 4 -76 -88 -21 73 114 70 -23 -89 -74 7 87 99 27 -65 -108 -65 25 86 70 -15 -94 -107 -37 56 97 57 -32 -94 -76 10 93 106 40 -52 -89 -47 42 105 84 0 -81 -98 -32 54 91 48 -43 -106 -90 -7 72 84 21 -65 -100 -55 37 101 86 6 -70 -83 -14 72 110 65 -24 -90 -76 2 78 89 22 -71 -107 -67 19 82 66 -11 -87 -97 -29 58 99 60 -25 -84 -68 14 90 103 40 -49 -88 -49 35 95 76 -3 -86 -100 -39 46 89 46 -40 -101 -87 -9 73 91 31 -53 -92 -51 38 102 91 13 -66 -81 -23 63 102 62 -28 -92 -83 -8 68 83 21 -66 -110 -72 19 83 73 -5 -80 -94 -30 62 108 70 -17 -82 -72 9 89 106 42 -51 -98 -60 25 88 76 -6 -91 -109 -47 46 90 53 -38 -102 -86 -2 83 101 41 -50 -93 -51 42 107 96 12 -71 -92 -31 60 102 57 -37 -102 -94 -14 71 85 23 -71 -111 -67 27 95 84 3 -77 -90 -24 68 115 72 -19 -87 -74 8 90 99 32 -62 -108 -67 23 87 72 -15 -96 -108 -41 52 98 54 -37 -97 -76 8 92 107 40 -50 -88 -46 44 106 87 2 -82 -96 -31 57 93 45 -44 -107 -91 -8 73 83 20 -66 -104 -57 37 100 83 7 -70 -83 -17 70 110 65 -25 -89 -74 3 80 88 22 -67 -107 -66 19 82 65 -13 -87 -100 -32 57 100 59 -25 -83 -69 10 90 105 40 -47 -87 -49 34 91 79 -3 -84 -100 -40 44 85 47 -41 -103 -90 -10 73 90 31 -54 -93 -52 36 103 94 15 -67 -85 -24 63 105 64 -27 -94 -88 -10 70 85 23 -69 -112 -73 17 87 79 -1 -79 -95 -30 63 110 73 -18 -84 -72 8 92 106 41 -54 -102 -62 25 92 76 -7 -93 -110 -45 49 94 52 -39 -104 -85 1 87 105 43 -50 -93 -49 45 111 93 9 -77 -93 -29 61 99 53 -40 -108 -96 -10 73 85 18 -73 -110 -64 30 96 81 2 -76 -85 -19 74 111 70 -23 -88 -70 10 88 94 25 -65 -106 -65 24 83 67 -15 -92 -103 -35 54 95 53 -30 -89 -73 13 88 103 41 -48 -87 -45 41 100 83 0 -80 -95 -36 48 86 45 -44 -103 -90 -10 70 84 25 -58 -96 -54 36 100 89 14 -66 -80 -18 65 107 66 -22 -90 -82 -6 72 87 24 -65 -112 -73 15 84 74 -3 -84 -98 -34 60 107 69 -19 -84 -72 9 94 108 42 -50 -97 -59 31 94 77 -5 -92 -108 -45 46 91 51 -40 -105 -91 -5 83 100 38 -54 -93 -49 43 110 96 10 -74 -88 -25 64 105 57 -38 -105 -91 -8 73 85 16 -74 -112 -65 29 94 79 1 -80 -88 -19 75 111 69 -22 -84 -68 12 89 99 28 -63 -105 -61 25 85 65 -14 -93 -104 -39 52 92 53 -33 -91 -72 10 88 101 41 -45 -85 -44 41 101 84 2 -77 -93 -34 50 88 46 -43 -104 -92 -14 68 85 23 -59 -99 -58 35 97 90 14 -65 -82 -20 67 111 69 -22 -89 -82 -5 76 90 24 -67 -113 -74 14 85 73 -8 -87 -102 -37 58 105 69 -22 -86 -71 11 93 110 43 -50 -95 -58 34 97 80 -5 -93 -111 -43 49 89 49 -44 -107 -88 -4 83 100 34 -55 -96 -46 45 109 95 10 -71 -87 -22 66 103 55 -38 -103 -87 -8 71 81 14 -74 -112 -65 26 91 78 -1 -79 -87 -19 71 109 68 -21 -81 -67 11 86 98 30 -59 -102 -62 21 81 65 -12 -93 -103 -42 46 89 54 -31 -91 -77 5 86 104 44 -43 -85 -46 40 101 88 7 -76 -97 -37 51 90 53 -41 -107 -96 -17 68 87 27 -61 -102 -62 33 101 93 13 -70 -84 -21 70 111 72 -23 -94 -83 -4 79 91 21 -73 -116 -71 20 88 74 -11 -90 -102 -31 63 109 67 -25 -85 -69 15 97 107 39 -54 -95 -55 36 96 73 -9 -91 -106 -39 49 89 45 -45 -104 -84 -2 81 95 33 -50 -87 -45 45 107 89 10 -69 -82 -22 62 97 56 -37 -101 -88 -11 66 79 19 -67 -108 -67 23 88 80 6 -70 -85 -21 68 108 71 -15 -82 -69 7 83 98 32 -60 -106 -70 16 81 71 -9 -92 -109 -43 50 98 61 -30 -93 -79 7 92 111 46 -48 -91 -50 41 103 88 0 -84 -102 -39 52 92 47 -47 -111 -95 -9 73 89 24 -64 -100 -54 42 107 91 10 -71 -83 -15 72 110 63 -28 -95 -81 -2 75 82 15 -72 -112 -68 19 83 69 -9 -84 -93 -25 65 104 67 -20 -81 -64 14 90 102 42 -50 -93 -57 27 84 71 -10 -91 -107 -47 43 86 50 -36 -100 -85 -4 82 102 43 -44 -87 -50 41 108 96 13 -73 -93 -31 57 99 55 -39 -111 -95 -14 69 86 22 -69 -111 -66 30 99 89 5 -75 -87 -19 76 116 72 -23 -90 -74 6 85 93 23 -68 -113 -69 22 84 67 -15 -94 -102 -33 56 98 57 -27 -85 -67 16 93 106 41 -48 -87 -49 39 95 77 -4 -85 -100 -38 44 83 43 -44 -103 -89 -10 72 90 34 -51 -91 -51 39 103 93 17 -65 -82 -25 65 105 62 -30 -100 -90 -13 68 85 22 -72 -113 -72 17 89 80 2 -79 -93 -27 69 114 75 -18 -86 -71 11 94 104 35 -61 -104 -64 26 88 72 -14 -97 -109 -40 53 92 52 -39 -96 -77 10 92 106 38 -49 -86 -42 45 106 83 1 -80 -93 -32 51 87 45 -46 -106 -92 -13 67 84 22 -61 -97 -52 35 100 89 13 -64 -78 -21 68 107 68 -20 -89 -80 -6 72 87 23 -68 -112 -76 13 82 72 -6 -86 -97 -33 61 111 72 -18 -86 -73 13 96 110 43 -53 -97 -61 31 95 75 -10 -97 -110 -43 50 89 47 -43 -105 -85 2 88 102 36 -50 -89 -42 50 109 91 8 -74 -88 -24 59 94 50 -42 -105 -88 -11 66 79 17 -67 -106 -61 30 94 84 7 -68 -81 -18 70 111 72 -17 -84 -75 1 76 92 28 -63 -109 -75 14 81 70 -9 -89 -106 -39 54 102 65 -21 -87 -73 8 98 114 47 -48 -93 -54 36 101 83 -5 -93 -108 -43 48 91 44 -47 -111 -91 -3 80 94 32 -58 -92 -46 47 110 92 11 -70 -81 -19 66 100 55 -36 -101 -86 -8 66 76 15 -72 -109 -66 23 88 75 2 -72 -86 -20 67 111 72 -13 -80 -69 6 84 98 34 -59 -106 -70 15 82 69 -9 -92 -109 -45 49 96 59 -29 -94 -75 7 93 112 46 -45 -90 -51 41 107 87 1 -86 -104 -38 51 90 45 -49 -113 -94 -8 77 87 25 -63 -99 -49 45 108 89 12 -68 -79 -15 70 106 59 -31 -93 -82 -5 68 79 15 -72 -110 -71 17 81 71 -3 -79 -91 -24 62 108 71 -14 -78 -68 11 88 104 40 -52 -100 -66 21 84 72 -9 -95 -112 -48 45 92 54 -34 -98 -80 5 90 110 44 -48 -91 -44 48 109 92 4 -82 -97 -32 56 92 46 -48 -111 -92 -13 71 82 20 -67 -101 -52 38 101 88 9 -66 -78 -13 72 109 65 -24 -88 -77 -3 72 83 19 -71 -111 -73 15 79 71 -5 -83 -98 -32 61 106 73 -15 -80 -69 10 91 108 46 -50 -101 -64 26 92 75 -10 -95 -113 -47 45 92 52 -41 -103 -86 4 89 103 41 -51 -87 -43 51 111 92 6 -77 -91 -27 60 93 48 -45 -108 -92 -11 67 77 16 -68 -103 -57 33 96 84 11 -65 -79 -15 69 110 70 -19 -85 -76 -2 75 89 26 -66 -109 -74 13 80 73 -7 -87 -103 -37 57 106 71 -18 -85 -68 12 96 114 44 -52 -98 -56 33 96 76 -11 -96 -109 -45 50 89 43 -45 -106 -83 2 85 100 34 -53 -87 -42 50 108 90 9 -72 -85 -23 59 94 50 -39 -103 -93 -14 64 77 18 -66 -104 -64 27 95 86 10 -67 -81 -21 69 113 73 -15 -86 -79 -3 80 94 28 -68 -113 -75 16 84 71 -13 -93 -108 -38 60 105 64 -26 -87 -68 16 99 111 42 -49 -92 -50 37 99 75 -11 -94 -106 -40 44 82 41 -46 -103 -85 -4 79 93 34 -52 -85 -44 45 106 92 12 -66 -83 -26 58 97 57 -34 -104 -95 -18 63 83 20 -68 -110 -69 25 94 86 10 -73 -89 -21 74 116 77 -19 -88 -76 6 87 95 25 -69 -114 -71 19 83 68 -17 -95 -106 -33 60 101 60 -27 -85 -67 16 95 105 42 -47 -86 -48 36 93 76 -7 -86 -105 -43 41 82 44 -43 -103 -89 -11 73 94 39 -46 -89 -49 41 110 100 16 -68 -89 -27 61 104 60 -37 -107 -97 -14 70 85 19 -77 -117 -70 27 97 84 5 -77 -86 -16 74 116 71 -20 -84 -69 11 86 92 22 -70 -108 -68 20 78 62 -16 -91 -105 -38 52 96 60 -22 -83 -69 9 92 108 48 -42 -87 -53 32 95 81 -2 -87 -108 -47 43 87 47 -43 -108 -94 -7 80 99 37 -55 -94 -49 46 114 100 12 -70 -86 -22 69 104 54 -41 -106 -87 -9 70 79 13 -75 -109 -65 27 90 79 1 -71 -79 -17 72 109 71 -16 -79 -70 6 81 94 31 -63 -109 -73 13 80 67 -11 -92 -107 -42 51 103 66 -23 -85 -74 11 96 114 47 -49 -93 -54 39 102 81 -7 -93 -108 -42 47 87 40 -50 -110 -89 -3 79 93 32 -52 -87 -42 46 110 92 12 -66 -81 -21 62 98 54 -35 -101 -92 -15 62 78 18 -67 -107 -70 22 92 85 8 -70 -86 -22 72 116 77 -14 -85 -75 5 86 99 27 -69 -116 -71 17 84 67 -16 -99 -106 -37 59 100 61 -30 -87 -65 19 98 107 41 -48 -86 -47 36 95 74 -7 -88 -102 -44 43 80 42 -41 -101 -88 -7 76 98 39 -46 -88 -49 41 109 99 17 -66 -89 -28 61 103 61 -37 -109 -98 -14 69 83 18 -74 -114 -67 31 98 86 4 -76 -82 -15 77 117 69 -21 -84 -69 8 82 88 20 -69 -107 -69 16 77 63 -13 -88 -100 -40 53 99 65 -18 -81 -69 11 93 112 48 -43 -92 -57 30 94 80 -4 -90 -113 -49 43 89 47 -44 -109 -89 -2 84 103 38 -52 -91 -42 52 111 94 9 -72 -86 -23 60 94 48 -43 -106 -91 -13 65 75 16 -68 -105 -61 28 95 84 14 -65 -79 -18 70 113 75 -16 -86 -78 -3 78 94 25 -70 -117 -80 14 81 72 -11 -93 -105 -35 61 110 67 -24 -86 -67 19 100 108 41 -52 -95 -51 34 92 71 -13 -95 -104 -43 45 81 44 -42 -99 -81 2 81 99 42 -42 -82 -42 43 106 94 16 -69 -91 -34 53 94 53 -40 -111 -100 -20 65 87 21 -68 -110 -63 36 106 93 10 -70 -83 -14 79 116 69 -27 -92 -77 0 79 86 17 -72 -110 -71 16 78 65 -8 -84 -93 -29 61 105 69 -15 -79 -63 14 93 105 43 -48 -98 -63 21 86 73 -11 -94 -114 -49 45 92 54 -37 -102 -84 4 92 109 44 -47 -87 -43 51 111 90 2 -81 -94 -30 55 88 42 -49 -111 -91 -13 66 79 19 -60 -97 -54 36 102 90 15 -61 -79 -18 67 109 70 -23 -93 -86 -11 69 83 20 -73 -116 -79 15 89 78 -4 -87 -95 -26 72 116 75 -19 -81 -67 16 93 105 32 -59 -103 -62 24 82 63 -17 -97 -106 -43 47 87 50 -30 -90 -72 8 88 107 50 -37 -83 -48 39 101 91 5 -80 -103 -44 46 89 46 -44 -115 -100 -13 75 93 28 -60 -99 -51 45 111 96 12 -68 -81 -18 71 104 57 -37 -99 -86 -9 69 75 12 -73 -111 -68 18 84 76 3 -71 -83 -21 69 113 76 -10 -79 -71 5 86 100 33 -63 -111 -76 15 82 69 -15 -98 -112 -41 54 100 62 -31 -90 -69 16 100 109 43 -48 -87 -45 40 97 76 -7 -90 -104 -43 43 83 40 -44 -105 -89 -11 74 92 37 -46 -87 -46 42 108 101 18 -66 -88 -27 61 102 60 -38 -109 -98 -14 68 83 16 -76 -114 -65 33 100 87 4 -73 -80 -12 78 115 71 -21 -85 -69 5 80 88 21 -70 -111 -71 12 75 63 -9 -88 -101 -37 53 103 69 -13 -79 -70 14 96 113 49 -48 -96 -59 29 95 76 -13 -99 -114 -45 47 88 46 -46 -104 -81 6 88 103 37 -49 -81 -39 49 109 88 10 -72 -88 -31 52 89 46 -39 -106 -95 -18 62 82 23 -62 -103 -62 31 105 96 19 -67 -84 -16 73 118 71 -24 -96 -85 -3 77 88 14 -80 -118 -71 20 84 67 -12 -87 -92 -20 67 108 67 -15 -76 -61 15 89 101 37 -51 -97 -63 18 80 66 -12 -94 -111 -48 44 90 56 -32 -95 -81 6 94 114 49 -46 -88 -45 46 108 90 -2 -87 -104 -38 52 86 39 -52 -111 -92 -8 71 86 25 -55 -89 -45 41 104 94 19 -61 -78 -21 64 104 62 -29 -100 -92 -18 64 83 18 -73 -116 -75 23 94 83 4 -77 -90 -16 77 120 75 -20 -83 -69 13 90 94 24 -68 -109 -68 17 79 59 -17 -93 -102 -37 53 95 63 -19 -80 -68 12 93 112 50 -41 -90 -54 30 96 79 -6 -95 -114 -49 44 88 46 -47 -111 -89 0 85 103 37 -50 -85 -40 52 112 93 11 -72 -84 -25 58 92 48 -41 -104 -91 -17 62 79 22 -64 -105 -62 28 97 91 14 -66 -82 -17 72 119 77 -21 -94 -83 -3 78 89 17 -77 -117 -75 19 83 67 -12 -89 -94 -25 68 107 67 -17 -75 -60 17 93 103 38 -50 -94 -62 20 80 68 -10 -93 -112 -51 43 91 56 -30 -98 -80 7 95 113 49 -45 -86 -44 48 110 90 -2 -86 -99 -35 50 84 40 -52 -112 -92 -10 69 85 26 -57 -90 -48 43 105 94 19 -62 -78 -21 65 103 64 -29 -100 -94 -17 65 83 17 -76 -119 -74 25 94 83 1 -79 -87 -15 79 117 72 -18 -82 -67 12 87 93 22 -66 -107 -68 13 77 57 -13 -91 -104 -40 50 96 65 -19 -81 -70 11 96 115 51 -44 -93 -57 33 97 79 -10 -98 -113 -47 47 88 44 -49 -106 -86 3 86 97 36 -49 -83 -38 50 110 91 11 -68 -86 -29 52 88 48 -40 -108 -97 -20 63 83 23 -64 -107 -64 34 104 96 17 -68 -82 -16 75 119 69 -26 -97 -82 -2 76 83 12 -79 -117 -72 20 82 66 -9 -80 -88 -22 65 109 73 -12 -76 -65 13 89 103 38 -55 -103 -69 17 82 70 -12 -100 -115 -48 48 96 55 -35 -96 -75 14 99 113 45 -46 -82 -41 45 101 81 -3 -85 -100 -40 43 80 40 -46 -105 -92 -13 71 92 36 -48 -90 -52 41 110 102 22 -68 -86 -26 66 105 60 -38 -110 -95 -13 69 79 11 -78 -113 -62 30 93 82 4 -68 -78 -12 75 113 71 -17 -79 -69 1 76 88 23 -68 -113 -78 9 78 70 -9 -90 -104 -37 61 111 73 -18 -85 -68 17 103 113 42 -55 -95 -53 33 90 64 -18 -96 -110 -44 41 82 44 -39 -95 -79 2 85 106 48 -39 -81 -46 42 106 92 9 -78 -101 -40 49 93 48 -49 -116 -101 -13 73 89 22 -65 -100 -49 48 110 93 11 -63 -75 -13 68 105 60 -29 -97 -85 -13 62 75 16 -70 -114 -76 17 86 81 8 -77 -90 -21 74 120 80 -17 -83 -72 13 91 97 27 -70 -113 -69 18 80 60 -21 -99 -103 -36 54 95 59 -20 -80 -65 16 94 111 51 -42 -86 -54 29 94 78 -3 -94 -113 -50 43 87 46 -45 -109 -88 -1 88 104 40 -48 -85 -41 52 112 93 8 -72 -85 -28 52 89 43 -44 -108 -98 -21 62 81 22 -61 -103 -60 33 103 99 21 -62 -80 -17 74 116 72 -28 -98 -89 -5 73 81 11 -80 -118 -71 21 84 70 -8 -78 -87 -18 70 111 75 -12 -74 -63 11 88 100 37 -58 -107 -75 14 79 68 -14 -98 -115 -46 55 102 60 -29 -89 -69 17 102 113 44 -47 -84 -44 42 99 75 -8 -89 -103 -44 37 78 42 -44 -105 -91 -10 75 97 42 -44 -86 -45 47 114 102 17 -71 -91 -27 62 101 50 -47 -115 -97 -15 67 77 13 -72 -104 -55 36 100 86 12 -63 -73 -12 72 111 71 -18 -85 -82 -8 69 86 20 -74 -120 -82 13 86 74 -6 -88 -96 -24 71 118 74 -20 -80 -62 21 97 101 31 -60 -100 -63 20 75 61 -17 -95 -108 -47 44 89 56 -24 -86 -73 9 95 117 54 -39 -87 -50 41 105 86 -4 -92 -107 -43 46 87 38 -52 -110 -88 -4 77 92 32 -49 -84 -38 47 106 96 18 -63 -82 -28 56 97 55 -37 -108 -101 -21 64 82 19 -70 -114 -65 34 102 92 8 -70 -78 -9 80 116 68 -25 -88 -76 -1 73 80 14 -72 -113 -75 11 77 67 -3 -81 -96 -30 63 114 80 -10 -79 -68 14 97 109 38 -59 -107 -64 25 86 63 -22 -102 -112 -42 50 87 51 -31 -86 -68 14 93 110 49 -38 -80 -47 38 99 85 2 -84 -109 -49 41 87 43 -46 -113 -96 -7 81 98 33 -55 -91 -41 53 114 95 13 -67 -80 -20 61 93 51 -41 -106 -96 -20 58 76 20 -66 -106 -65 28 100 95 16 -67 -83 -15 79 120 74 -22 -94 -80 0 80 84 12 -78 -118 -72 17 78 64 -11 -81 -91 -24 66 109 73 -11 -73 -62 12 92 106 42 -55 -104 -72 18 84 70 -17 -101 -116 -45 51 98 54 -36 -93 -72 18 101 110 45 -42 -81 -40 40 96 77 -2 -84 -105 -48 38 78 45 -43 -108 -95 -12 76 100 40 -50 -93 -44 51 118 99 13 -71 -87 -24 64 97 47 -47 -108 -93 -15 60 71 12 -67 -103 -62 30 97 91 18 -58 -78 -18 75 116 76 -20 -91 -85 -4 76 88 16 -81 -125 -76 17 84 70 -12 -88 -89 -18 71 112 71 -10 -73 -60 15 88 102 36 -55 -102 -70 14 79 66 -13 -99 -116 -49 50 97 59 -27 -92 -71 16 103 113 45 -47 -85 -41 43 101 75 -10 -90 -104 -45 38 77 40 -42 -102 -89 -8 76 99 45 -42 -88 -47 46 115 103 18 -73 -92 -28 62 98 46 -49 -116 -97 -13 67 78 14 -70 -101 -54 35 100 93 19 -59 -75 -14 70 112 72 -20 -93 -88 -11 70 84 18 -80 -121 -78 18 89 74 -6 -83 -90 -16 77 116 72 -18 -76 -60 16 87 94 29 -59 -106 -73 11 74 65 -14 -95 -112 -49 52 103 67 -23 -87 -71 17 103 117 45 -50 -92 -48 40 96 70 -14 -95 -107 -45 40 77 39 -43 -99 -83 -2 82 102 48 -39 -84 -45 44 115 98 12 -76 -98 -35 55 96 44 -52 -117 -98 -13 68 80 18 -64 -96 -48 43 104 94 19 -59 -73 -15 66 106 66 -25 -99 -93 -18 64 82 16 -78 -120 -75 22 93 80 2 -79 -86 -12 79 118 73 -17 -81 -65 10 82 88 23 -66 -109 -75 9 73 63 -11 -91 -105 -40 56 107 72 -15 -83 -67 20 104 117 44 -54 -97 -55 32 89 65 -19 -99 -108 -46 40 80 43 -36 -93 -77 4 86 107 51 -36 -81 -43 46 110 95 6 -84 -104 -42 49 88 40 -55 -118 -96 -8 74 86 24 -56 -90 -43 47 107 95 20 -59 -77 -22 62 100 59 -34 -104 -100 -23 62 80 16 -75 -116 -70 28 100 88 6 -73 -79 -8 83 118 70 -20 -85 -72 1 72 81 18 -70 -114 -79 10 76 68 -8 -85 -101 -30 65 116 78 -15 -80 -64 19 100 108 35 -60 -104 -61 24 82 61 -22 -97 -110 -44 43 86 55 -27 -85 -69 9 92 115 55 -38 -85 -48 41 105 87 -4 -95 -112 -46 47 84 37 -53 -111 -89 -2 79 94 35 -46 -81 -38 47 108 97 17 -65 -85 -31 57 96 53 -41 -114 -106 -23 67 83 19 -73 -111 -57 40 108 92 13 -65 -74 -8 75 108 63 -25 -92 -82 -11 64 78 17 -75 -117 -81 10 83 78 2 -78 -93 -22 77 123 79 -16 -81 -65 15 92 95 25 -66 -107 -68 14 72 60 -17 -94 -103 -41 51 102 67 -16 -79 -69 14 98 118 49 -48 -95 -58 32 93 74 -17 -103 -113 -43 43 82 41 -45 -100 -78 7 86 105 47 -38 -75 -40 42 108 94 11 -77 -102 -45 46 90 44 -51 -120 -102 -12 75 88 24 -62 -92 -44 50 111 95 14 -60 -75 -17 63 99 57 -32 -102 -97 -22 60 78 19 -76 -118 -72 27 99 90 7 -73 -82 -9 83 119 69 -23 -85 -69 5 74 82 17 -72 -113 -76 6 75 69 -6 -83 -99 -34 65 118 81 -11 -81 -65 20 100 110 35 -61 -104 -62 23 80 58 -24 -99 -107 -45 45 86 55 -24 -84 -70 10 94 115 55 -39 -86 -52 39 102 83 -7 -97 -113 -46 44 82 39 -53 -109 -87 -1 79 98 37 -42 -77 -39 46 108 97 19 -67 -91 -36 51 92 49 -48 -117 -104 -18 68 85 19 -69 -101 -54 45 109 94 13 -63 -72 -12 72 106 64 -26 -94 -88 -16 62 81 16 -74 -119 -78 18 91 83 2 -77 -84 -12 79 122 74 -17 -81 -67 11 80 87 20 -69 -111 -72 8 69 63 -12 -88 -103 -38 56 109 74 -15 -81 -66 20 103 116 41 -56 -99 -58 31 87 63 -23 -97 -109 -46 41 83 47 -31 -91 -72 7 91 114 55 -37 -84 -50 40 108 90 -2 -92 -111 -45 46 83 36 -55 -112 -91 -7 77 89 31 -45 -83 -38 47 110 99 22 -63 -85 -29 56 98 55 -42 -115 -105 -20 68 82 15 -75 -108 -55 40 106 92 11 -62 -72 -7 73 109 69 -20 -88 -86 -13 62 80 17 -77 -122 -81 14 88 80 -2 -82 -89 -16 80 119 74 -16 -77 -62 12 85 93 25 -64 -108 -73 8 72 62 -13 -93 -107 -42 55 106 70 -18 -85 -67 22 104 115 43 -52 -96 -53 32 88 63 -19 -97 -111 -49 37 79 46 -35 -95 -80 2 93 114 55 -37 -84 -46 46 111 91 0 -88 -106 -39 47 82 35 -55 -112 -91 -10 70 88 34 -46 -82 -43 43 111 101 24 -64 -87 -26 61 102 55 -45 -114 -104 -16 67 79 12 -74 -106 -56 35 101 87 14 -60 -69 -11 74 114 74 -18 -89 -85 -13 68 83 16 -80 -125 -79 16 87 74 -9 -83 -87 -16 78 117 75 -13 -74 -60 13 84 94 30 -60 -110 -77 7 74 65 -13 -97 -112 -41 56 107 65 -24 -84 -65 23 104 112 43 -48 -88 -51 28 83 64 -15 -94 -109 -52 34 85 52 -35 -100 -84 2 94 114 50 -43 -85 -41 50 112 87 -2 -86 -97 -39 43 76 33 -50 -108 -95 -17 68 90 38 -48 -88 -50 44 118 105 19 -70 -88 -22 66 102 48 -49 -113 -97 -14 62 72 10 -70 -102 -59 31 99 92 21 -58 -77 -16 74 117 76 -22 -97 -88 -7 75 80 11 -82 -121 -73 20 82 69 -4 -75 -84 -15 70 113 78 -7 -73 -67 7 84 100 31 -68 -117 -78 14 81 66 -20 -101 -109 -35 62 103 62 -20 -76 -57 21 100 109 48 -42 -89 -59 21 84 72 -12 -100 -120 -55 44 91 50 -41 -101 -78 13 98 111 42 -42 -78 -34 46 102 82 1 -81 -101 -48 37 78 44 -46 -113 -100 -13 77 101 38 -52 -91 -42 55 119 98 12 -70 -83 -22 60 91 45 -43 -108 -96 -22 57 78 22 -65 -104 -62 36 109 102 20 -66 -79 -10 79 117 62 -31 -97 -84 -5 65 71 9 -76 -113 -72 14 85 76 6 -72 -85 -20 75 124 83 -12 -83 -71 10 88 94 19 -76 -115 -73 13 74 58 -18 -90 -97 -34 60 106 73 -9 -73 -65 15 99 115 47 -54 -102 -65 24 87 65 -24 -104 -115 -44 45 86 48 -31 -88 -67 12 95 113 54 -36 -80 -49 36 104 85 -3 -94 -114 -49 45 85 38 -53 -112 -90 1 84 97 38 -42 -79 -37 47 109 97 16 -68 -94 -37 48 90 47 -48 -116 -106 -19 69 85 21 -67 -100 -48 47 111 95 16 -60 -71 -11 69 103 61 -29 -100 -95 -22 60 80 16 -76 -120 -74 26 100 88 7 -72 -77 -8 82 119 71 -20 -79 -71 1 73 81 20 -71 -115 -82 5 77 72 -5 -87 -100 -24 72 119 77 -17 -77 -58 22 97 101 30 -61 -102 -68 14 73 58 -17 -97 -112 -47 45 100 66 -22 -88 -71 20 105 118 49 -49 -90 -48 38 90 67 -17 -96 -111 -49 36 76 43 -38 -99 -84 -2 89 112 51 -40 -83 -43 50 114 93 3 -84 -98 -35 49 80 35 -54 -111 -93 -16 65 87 36 -48 -87 -47 46 115 106 23 -67 -86 -23 66 103 50 -47 -114 -98 -15 61 71 11 -71 -104 -59 32 98 92 21 -58 -75 -17 75 119 74 -23 -99 -89 -9 74 81 7 -85 -120 -71 20 83 69 -3 -73 -81 -15 73 115 81 -7 -74 -69 5 86 99 30 -72 -121 -79 15 80 63 -22 -99 -101 -28 62 102 67 -15 -71 -57 19 94 108 46 -46 -100 -67 20 87 69 -20 -105 -120 -49 47 91 48 -38 -92 -66 17 97 112 49 -35 -76 -43 37 95 82 -2 -91 -115 -54 40 84 42 -49 -116 -93 1 89 105 37 -46 -79 -34 53 111 92 12 -68 -90 -36 45 86 46 -47 -117 -107 -22 67 88 24 -64 -102 -47 50 117 98 16 -60 -73 -11 66 99 56 -33 -100 -95 -23 55 78 17 -75 -117 -72 28 102 93 10 -70 -78 -7 84 120 69 -21 -85 -73 -2 68 76 16 -73 -119 -82 8 77 72 -2 -83 -94 -22 77 123 80 -14 -78 -59 19 93 96 25 -66 -107 -72 9 69 60 -15 -93 -108 -44 52 106 73 -17 -84 -67 23 107 116 45 -53 -93 -53 29 85 61 -20 -97 -113 -52 36 82 51 -29 -94 -79 5 97 120 53 -40 -86 -43 50 108 84 -8 -90 -105 -42 41 76 35 -48 -106 -89 -13 75 99 41 -40 -84 -44 51 120 103 15 -76 -93 -28 58 91 40 -52 -114 -97 -16 61 77 20 -58 -95 -53 37 110 103 24 -60 -81 -17 74 113 62 -39 -108 -92 -11 62 71 6 -78 -111 -66 24 91 84 14 -62 -76 -15 77 122 82 -14 -90 -81 -1 80 86 11 -83 -123 -76 14 78 63 -9 -79 -85 -21 70 114 79 -5 -74 -67 9 94 106 35 -67 -116 -74 16 78 59 -26 -102 -106 -35 54 96 62 -18 -73 -59 17 97 114 51 -44 -97 -62 29 91 72 -20 -106 -118 -46 47 84 43 -42 -94 -70 13 91 109 54 -31 -77 -43 40 104 90 0 -90 -114 -48 44 83 38 -56 -116 -91 -2 82 96 37 -44 -76 -35 50 110 97 18 -68 -92 -37 50 93 48 -49 -120 -105 -16 69 85 19 -65 -96 -44 47 108 95 21 -55 -73 -18 66 106 64 -32 -106 -101 -23 65 80 14 -81 -118 -66 32 100 83 7 -63 -73 -6 76 115 74 -14 -83 -79 -9 70 86 18 -76 -126 -84 16 85 73 -9 -84 -87 -13 77 115 74 -10 -69 -60 12 83 95 31 -62 -113 -81 7 77 64 -19 -101 -111 -35 63 107 65 -22 -77 -56 25 98 109 43 -46 -92 -63 18 79 67 -12 -102 -121 -55 44 94 54 -36 -97 -73 20 106 113 47 -40 -77 -40 39 93 76 -3 -88 -111 -57 33 82 46 -48 -112 -95 -1 90 104 40 -46 -79 -33 55 112 91 10 -70 -90 -37 44 81 42 -45 -117 -106 -21 69 91 29 -62 -98 -46 52 117 98 15 -61 -73 -15 63 96 53 -38 -106 -100 -27 58 77 18 -73 -113 -69 36 107 95 13 -65 -72 -8 82 112 66 -25 -88 -83 -13 60 75 15 -74 -122 -82 14 88 83 0 -78 -86 -13 83 124 76 -16 -80 -64 10 80 86 20 -68 -112 -82 4 70 66 -9 -91 -105 -34 69 117 75 -17 -79 -57 26 98 104 32 -56 -99 -66 11 73 60 -17 -98 -117 -51 48 100 63 -26 -89 -68 23 106 118 45 -45 -84 -47 34 86 66 -14 -94 -111 -58 32 80 49 -39 -103 -86 4 97 117 48 -44 -81 -36 53 107 84 0 -81 -99 -44 35 74 38 -46 -113 -100 -16 73 101 39 -49 -87 -41 57 120 99 10 -69 -83 -24 56 84 41 -46 -110 -102 -26 58 82 27 -62 -103 -56 44 115 104 18 -63 -74 -10 78 104 57 -36 -100 -90 -19 57 72 14 -73 -116 -75 22 97 92 14 -69 -81 -9 86 122 72 -23 -86 -75 -3 68 77 13 -74 -117 -82 5 78 74 -1 -81 -94 -23 79 124 82 -12 -79 -61 19 90 94 22 -66 -108 -75 6 69 58 -14 -93 -106 -42 58 110 76 -16 -80 -62 24 106 110 37 -55 -96 -57 21 76 58 -18 -97 -115 -53 39 92 61 -27 -92 -74 20 107 122 49 -45 -84 -43 42 93 69 -13 -92 -109 -53 31 76 43 -40 -104 -90 -3 93 114 49 -44 -82 -36 54 112 88 2 -80 -96 -41 39 76 36 -47 -115 -102 -20 71 98 40 -53 -92 -43 56 121 101 15 -68 -81 -20 58 88 43 -46 -108 -100 -26 56 78 22 -64 -104 -60 42 116 104 17 -66 -74 -9 77 107 59 -35 -97 -87 -20 56 70 13 -73 -116 -77 21 97 90 12 -71 -80 -7 86 123 73 -21 -87 -72 0 70 78 15 -74 -118 -84 8 78 74 -1 -81 -94 -21 80 126 79 -15 -78 -60 17 89 93 22 -66 -109 -76 4 69 61 -14 -94 -109 -40 62 112 72 -19 -81 -60 28 104 111 36 -51 -94 -61 18 74 60 -17 -99 -117 -55 41 96 60 -28 -93 -71 22 108 115 46 -44 -82 -42 36 91 70 -11 -92 -114 -55 31 80 48 -42 -107 -87 2 97 113 48 -43 -80 -31 55 107 86 4 -78 -97 -44 36 79 40 -50 -115 -103 -15 76 98 36 -52 -88 -37 57 117 98 15 -65 -80 -25 52 87 47 -45 -113 -106 -26 60 84 25 -65 -105 -51 49 117 100 15 -61 -71 -9 69 103 57 -32 -102 -98 -24 56 77 16 -76 -120 -70 29 103 91 9 -67 -73 -4 83 116 70 -19 -86 -80 -10 64 77 17 -77 -124 -86 13 88 78 -4 -81 -86 -10 82 120 76 -11 -72 -62 9 80 90 27 -67 -118 -87 5 79 67 -16 -97 -104 -29 70 111 71 -15 -69 -53 23 94 103 40 -53 -102 -73 9 76 66 -18 -105 -119 -46 54 100 60 -28 -81 -58 24 101 111 49 -39 -85 -56 26 86 72 -11 -103 -123 -55 43 88 46 -44 -100 -74 15 97 110 49 -36 -74 -41 39 100 87 3 -90 -113 -55 40 83 40 -54 -116 -91 0 83 98 39 -42 -74 -31 49 109 97 16 -69 -97 -43 47 88 42 -54 -123 -104 -13 73 85 23 -57 -87 -37 49 113 101 25 -55 -80 -25 62 101 57 -43 -117 -106 -21 66 76 9 -75 -105 -54 39 103 94 22 -53 -72 -14 71 113 71 -27 -102 -95 -16 68 77 6 -86 -118 -70 26 90 80 9 -62 -73 -11 75 119 83 -11 -86 -82 -4 77 87 15 -84 -126 -78 17 79 63 -9 -78 -82 -20 68 118 84 -2 -74 -66 10 91 104 30 -73 -118 -75 16 75 55 -27 -95 -98 -32 57 104 75 -5 -72 -62 18 101 118 45 -56 -105 -65 24 83 57 -28 -104 -112 -43 43 88 56 -20 -79 -66 13 100 122 58 -42 -93 -53 38 94 70 -20 -103 -112 -47 37 75 40 -38 -94 -77 2 91 116 58 -34 -81 -42 49 113 87 -3 -92 -105 -42 38 73 30 -50 -107 -93 -14 76 101 46 -40 -86 -42 54 121 103 9 -79 -91 -29 52 80 34 -50 -112 -101 -21 60 87 34 -52 -96 -50 50 122 108 20 -68 -80 -14 70 97 45 -46 -107 -97 -25 53 74 20 -65 -107 -65 35 110 103 17 -65 -74 -6 82 112 61 -32 -95 -86 -17 55 71 12 -74 -119 -78 19 97 90 10 -73 -81 -7 87 119 73 -19 -83 -72 -2 67 78 15 -76 -122 -84 7 81 75 -3 -84 -93 -16 83 122 75 -13 -73 -59 15 82 90 26 -66 -113 -83 3 74 65 -14 -97 -110 -32 70 115 70 -17 -73 -55 24 96 104 40 -51 -102 -72 9 76 64 -19 -105 -120 -45 54 101 60 -26 -82 -57 25 100 110 52 -37 -85 -57 24 86 75 -13 -103 -124 -56 45 87 46 -43 -97 -70 15 96 111 51 -33 -77 -43 39 98 88 -1 -95 -119 -56 41 82 36 -53 -112 -85 4 85 102 44 -36 -73 -37 47 111 99 14 -77 -106 -44 46 86 37 -58 -121 -97 -10 70 85 29 -46 -80 -38 46 113 106 24 -66 -91 -30 59 98 46 -55 -120 -102 -17 61 74 16 -61 -94 -50 39 108 106 28 -57 -80 -19 72 113 60 -43 -111 -96 -13 59 66 7 -74 -108 -64 25 96 95 23 -59 -77 -12 81 124 73 -28 -98 -84 -5 66 69 4 -79 -115 -75 12 82 81 9 -70 -85 -17 83 130 84 -17 -85 -69 8 80 82 14 -78 -114 -79 5 71 66 -4 -83 -97 -26 74 123 84 -11 -78 -60 22 95 96 25 -66 -108 -75 6 67 59 -14 -94 -111 -39 62 114 74 -17 -80 -57 26 104 107 37 -53 -94 -64 15 72 61 -18 -102 -121 -54 46 100 62 -29 -89 -62 27 107 114 46 -42 -82 -48 27 82 70 -10 -99 -122 -59 39 88 47 -43 -100 -75 17 101 111 48 -35 -73 -38 39 99 83 1 -88 -115 -56 38 83 39 -56 -115 -89 2 86 101 42 -39 -72 -34 48 111 96 15 -76 -104 -45 47 86 41 -56 -122 -99 -10 72 88 29 -49 -81 -39 49 113 104 26 -64 -90 -31 60 97 46 -52 -122 -102 -17 63 74 15 -62 -95 -50 39 107 105 28 -56 -80 -20 71 111 60 -42 -115 -97 -15 60 67 5 -76 -105 -62 28 98 96 26 -57 -79 -12 82 123 74 -30 -101 -86 -8 63 69 3 -80 -115 -74 14 86 85 12 -68 -83 -14 83 128 82 -18 -87 -72 8 76 79 11 -76 -117 -82 4 75 70 -2 -80 -94 -22 79 126 80 -13 -78 -60 19 91 92 21 -64 -111 -79 3 70 63 -13 -95 -107 -35 70 117 75 -15 -74 -53 25 98 104 36 -55 -100 -72 6 73 62 -20 -104 -119 -47 54 105 63 -27 -79 -56 26 102 110 47 -39 -88 -61 19 81 69 -15 -105 -124 -55 45 90 48 -38 -90 -63 22 98 112 54 -30 -78 -49 34 96 82 -7 -101 -121 -53 41 82 37 -49 -102 -76 7 90 107 53 -31 -73 -40 44 109 95 4 -90 -112 -46 44 81 31 -56 -112 -89 -7 76 96 45 -37 -77 -42 50 119 103 17 -77 -99 -34 53 84 33 -56 -116 -97 -17 61 83 32 -48 -88 -46 48 121 108 24 -68 -84 -21 64 94 42 -50 -112 -101 -25 53 74 22 -62 -103 -59 41 119 107 22 -64 -76 -9 77 105 56 -36 -102 -94 -24 52 71 16 -72 -117 -73 29 105 95 14 -65 -72 -4 84 117 67 -25 -88 -83 -16 58 74 13 -79 -128 -84 18 92 83 2 -75 -76 -3 86 120 76 -10 -77 -74 -5 70 82 19 -77 -128 -87 13 84 70 -11 -85 -85 -14 79 117 78 -5 -68 -62 8 83 97 32 -73 -125 -84 11 77 59 -24 -96 -96 -25 66 108 74 -4 -68 -60 16 95 111 41 -61 -115 -76 17 77 54 -29 -105 -107 -39 51 95 69 -10 -74 -62 17 105 120 50 -51 -101 -59 26 82 58 -27 -101 -111 -48 39 84 58 -23 -84 -71 14 107 123 54 -44 -87 -46 40 93 67 -18 -96 -112 -53 33 77 47 -36 -99 -83 8 101 121 53 -40 -81 -34 49 104 78 -5 -85 -107 -55 30 75 41 -49 -112 -94 -2 91 108 43 -44 -76 -30 57 110 90 10 -73 -99 -46 36 80 42 -54 -122 -105 -12 80 96 31 -49 -81 -32 55 114 98 21 -60 -89 -36 49 92 46 -52 -125 -107 -18 67 81 18 -60 -89 -41 47 111 103 29 -55 -80 -24 66 105 55 -50 -118 -103 -19 62 69 6 -69 -100 -54 36 104 103 27 -54 -77 -15 78 116 65 -38 -107 -93 -14 60 66 5 -78 -110 -70 23 94 95 22 -62 -78 -9 85 125 72 -26 -95 -80 -7 63 73 6 -78 -119 -83 13 86 85 10 -72 -81 -11 89 129 76 -18 -81 -66 3 71 77 17 -74 -122 -87 4 79 74 -7 -86 -93 -14 83 121 76 -11 -70 -58 10 81 90 29 -67 -120 -87 6 78 65 -21 -97 -99 -25 71 112 73 -9 -65 -54 16 91 106 40 -59 -115 -80 13 77 58 -28 -106 -106 -35 57 97 64 -11 -69 -57 19 101 119 49 -52 -104 -68 23 84 58 -28 -109 -115 -46 43 88 58 -21 -79 -66 14 105 123 57 -45 -92 -53 36 89 65 -23 -103 -115 -53 31 78 50 -31 -91 -78 9 103 123 55 -41 -84 -38 48 96 72 -11 -90 -111 -56 32 74 43 -41 -107 -90 3 97 115 48 -43 -74 -31 53 106 84 4 -79 -105 -53 33 79 40 -54 -119 -99 -4 86 102 36 -43 -75 -28 54 112 96 16 -70 -99 -46 43 88 39 -58 -124 -103 -11 73 88 29 -50 -78 -35 48 114 106 27 -63 -88 -31 59 97 44 -56 -122 -101 -17 60 74 19 -56 -90 -49 43 114 109 29 -60 -81 -19 72 106 50 -48 -114 -98 -21 55 68 15 -66 -104 -62 33 111 104 23 -61 -75 -7 83 111 58 -36 -100 -91 -20 52 67 11 -74 -118 -75 25 105 96 12 -65 -71 -1 84 117 69 -23 -89 -84 -16 60 73 13 -82 -126 -82 22 95 79 0 -71 -72 -4 82 118 78 -8 -78 -78 -8 71 87 15 -84 -131 -81 15 82 66 -10 -77 -81 -11 74 118 84 -2 -74 -70 4 85 98 19 -81 -126 -79 13 72 57 -16 -83 -90 -27 65 119 86 -2 -73 -64 20 98 103 27 -71 -114 -72 9 67 53 -17 -91 -107 -40 57 113 81 -10 -79 -61 28 105 108 34 -59 -100 -65 12 66 56 -19 -98 -118 -52 52 105 69 -23 -82 -58 32 106 112 43 -44 -89 -60 18 78 64 -18 -107 -125 -53 48 94 52 -33 -87 -62 24 99 113 56 -33 -80 -54 27 93 74 -14 -107 -124 -51 42 82 40 -42 -93 -69 12 92 117 60 -32 -79 -49 44 106 84 -12 -101 -113 -50 37 71 34 -45 -100 -83 -2 85 114 57 -33 -83 -40 53 116 89 -4 -88 -102 -43 36 70 34 -46 -110 -98 -13 81 109 48 -44 -85 -34 60 118 92 8 -73 -91 -41 37 77 40 -49 -120 -107 -17 77 97 35 -54 -82 -31 57 115 98 19 -60 -87 -34 48 88 47 -53 -124 -109 -19 69 84 19 -60 -86 -37 50 114 104 31 -56 -82 -28 60 101 50 -52 -121 -103 -17 59 70 13 -65 -95 -53 37 109 107 30 -59 -78 -14 75 110 54 -46 -110 -93 -20 55 65 12 -70 -107 -68 29 107 104 21 -63 -75 -5 86 116 62 -31 -98 -89 -20 52 69 11 -78 -122 -78 25 102 92 11 -66 -70 -1 83 116 72 -17 -87 -85 -16 63 79 13 -86 -129 -80 21 91 76 0 -70 -73 -3 80 118 82 -5 -81 -79 -5 74 87 11 -87 -129 -78 16 77 63 -6 -73 -81 -18 73 123 90 -4 -80 -70 10 89 93 13 -81 -120 -77 7 66 59 -7 -83 -96 -30 74 127 88 -8 -78 -62 23 95 95 22 -68 -110 -77 2 66 63 -14 -95 -109 -35 70 118 77 -14 -72 -52 27 98 102 36 -55 -104 -77 5 74 63 -19 -105 -116 -40 62 103 63 -17 -70 -51 22 98 113 51 -48 -102 -69 18 83 62 -27 -112 -117 -43 49 90 55 -18 -73 -59 19 103 124 57 -44 -97 -59 30 88 60 -27 -103 -114 -51 35 83 55 -24 -86 -72 16 106 124 55 -43 -83 -43 39 89 64 -17 -95 -117 -58 29 80 50 -38 -102 -80 14 104 116 50 -39 -74 -35 42 94 78 -3 -92 -119 -63 34 83 39 -51 -110 -83 10 94 106 47 -31 -69 -36 44 105 92 4 -91 -116 -50 41 80 31 -57 -110 -87 -2 78 100 50 -32 -74 -38 50 120 101 7 -87 -104 -37 46 74 29 -55 -113 -93 -18 68 96 47 -41 -85 -38 60 124 102 10 -74 -86 -31 47 75 35 -51 -115 -108 -24 67 93 33 -55 -92 -37 60 119 98 17 -61 -79 -26 51 89 47 -48 -122 -111 -21 69 83 19 -66 -92 -41 52 110 102 27 -52 -78 -26 61 102 54 -51 -121 -104 -19 60 70 11 -67 -96 -52 36 107 107 31 -57 -77 -14 77 111 56 -45 -109 -93 -19 51 67 10 -70 -109 -67 31 110 104 21 -63 -73 -3 84 111 59 -31 -97 -93 -24 53 73 13 -77 -125 -77 31 105 93 11 -62 -66 -2 81 114 70 -17 -92 -91 -19 63 80 7 -89 -125 -73 27 91 77 6 -62 -68 -8 78 122 85 -12 -91 -85 -5 74 78 3 -90 -122 -74 13 78 74 6 -66 -83 -16 81 131 88 -14 -86 -70 8 78 77 7 -79 -119 -83 4 74 72 -2 -80 -92 -17 83 129 82 -11 -73 -59 13 79 85 21 -70 -122 -88 2 78 68 -15 -92 -95 -17 78 116 75 -5 -66 -57 11 87 100 33 -69 -123 -82 9 76 55 -25 -95 -96 -26 64 107 81 -1 -68 -62 16 100 112 34 -69 -115 -70 15 67 49 -22 -93 -105 -41 54 111 80 -9 -78 -60 28 107 110 36 -58 -99 -64 8 68 56 -20 -101 -119 -49 54 105 68 -21 -79 -54 30 103 111 46 -45 -90 -67 14 79 63 -23 -110 -124 -48 50 94 54 -27 -77 -55 21 101 119 59 -36 -93 -61 26 88 66 -28 -108 -118 -47 40 81 50 -25 -84 -70 15 106 126 58 -42 -89 -45 39 91 63 -22 -98 -114 -57 31 79 52 -31 -97 -78 16 108 121 51 -40 -77 -36 40 93 75 -7 -93 -120 -62 33 82 45 -47 -107 -78 16 98 110 51 -30 -70 -38 40 102 89 -1 -97 -119 -52 41 78 31 -53 -104 -80 3 83 106 55 -30 -76 -41 50 118 94 -2 -94 -104 -43 37 70 27 -48 -108 -92 -10 81 108 51 -42 -84 -34 60 119 92 3 -77 -94 -44 35 72 38 -49 -120 -104 -13 83 101 37 -49 -76 -27 57 114 97 19 -68 -95 -44 42 87 41 -61 -126 -101 -11 73 88 29 -44 -77 -36 50 117 108 25 -70 -95 -31 56 88 34 -59 -119 -98 -22 58 81 35 -49 -90 -49 50 127 110 18 -67 -80 -19 59 84 39 -49 -114 -107 -32 60 84 25 -63 -99 -46 55 119 101 20 -55 -70 -18 58 94 55 -42 -118 -112 -27 62 78 13 -72 -99 -44 45 111 100 29 -50 -75 -22 68 110 59 -45 -118 -102 -16 59 67 8 -70 -101 -60 33 107 107 28 -56 -78 -10 81 114 56 -41 -105 -92 -22 48 68 13 -71 -116 -70 32 111 99 16 -61 -69 1 80 111 63 -25 -95 -95 -28 56 77 8 -83 -123 -69 33 99 85 14 -55 -64 -8 76 118 78 -21 -100 -95 -14 69 72 -1 -88 -115 -71 20 86 83 18 -57 -76 -12 84 129 80 -23 -94 -80 -5 64 68 4 -79 -120 -83 8 86 86 8 -71 -79 -3 90 126 74 -15 -79 -71 -7 64 78 15 -82 -131 -86 14 90 75 -7 -75 -74 -5 81 118 83 -2 -77 -76 -3 79 86 12 -89 -128 -81 16 75 63 -4 -71 -82 -19 75 127 89 -7 -79 -70 13 86 84 12 -80 -117 -80 3 69 67 -5 -86 -97 -21 80 129 82 -12 -73 -57 16 82 88 23 -67 -121 -91 2 76 66 -18 -97 -97 -18 77 113 77 -4 -64 -59 13 87 102 33 -72 -125 -83 11 74 55 -24 -93 -95 -28 60 113 85 0 -71 -63 20 103 108 28 -72 -112 -71 9 65 54 -19 -93 -108 -41 63 117 79 -15 -77 -52 29 101 103 35 -53 -103 -76 5 71 62 -22 -106 -115 -37 65 108 66 -16 -67 -50 23 96 111 50 -52 -107 -75 16 79 58 -31 -107 -110 -40 50 96 66 -10 -72 -61 19 109 123 47 -56 -101 -59 24 75 51 -26 -99 -113 -54 45 98 68 -20 -84 -61 31 113 114 46 -45 -89 -57 16 75 63 -19 -107 -126 -55 48 95 52 -31 -81 -56 26 103 115 59 -37 -91 -62 28 89 67 -26 -111 -120 -48 41 82 49 -24 -81 -67 15 103 128 58 -44 -92 -49 37 88 61 -23 -101 -115 -57 32 82 53 -31 -96 -74 21 110 120 49 -37 -77 -41 33 88 71 -11 -101 -125 -61 38 88 44 -46 -98 -67 19 97 114 57 -29 -75 -48 36 102 81 -16 -108 -120 -51 38 76 34 -42 -94 -76 6 94 121 62 -35 -82 -40 49 106 75 -15 -92 -110 -56 28 73 43 -43 -106 -88 8 101 118 51 -37 -73 -31 50 100 82 0 -91 -116 -60 33 80 37 -55 -113 -82 9 88 105 52 -29 -71 -41 45 112 95 0 -95 -114 -47 40 70 28 -51 -106 -86 -7 83 111 58 -36 -80 -36 60 118 87 -2 -84 -101 -47 32 70 36 -47 -116 -104 -7 89 107 45 -45 -74 -26 55 109 93 12 -77 -105 -53 39 81 37 -60 -123 -95 -2 78 94 41 -36 -72 -37 51 119 106 12 -82 -104 -37 46 75 29 -58 -113 -96 -17 70 99 48 -42 -84 -37 60 125 99 8 -73 -89 -36 41 77 39 -50 -120 -109 -19 77 96 32 -52 -79 -29 56 115 99 23 -65 -95 -42 46 88 40 -60 -126 -102 -14 69 82 31 -43 -79 -41 50 121 110 23 -73 -91 -28 56 83 31 -58 -114 -103 -27 60 88 36 -52 -92 -44 61 125 104 17 -63 -79 -25 47 83 45 -47 -121 -111 -25 68 86 21 -64 -87 -35 54 116 104 29 -55 -84 -31 57 97 45 -60 -124 -103 -19 60 75 21 -52 -88 -47 46 122 112 26 -64 -80 -16 68 93 38 -49 -112 -105 -31 54 81 24 -64 -102 -47 55 122 101 20 -56 -69 -18 56 95 53 -42 -120 -113 -25 62 77 12 -70 -95 -45 46 108 105 30 -52 -80 -23 70 108 54 -50 -118 -101 -20 52 67 14 -62 -98 -58 41 120 110 25 -63 -73 -5 74 100 49 -41 -106 -104 -32 52 76 16 -73 -113 -55 48 115 97 22 -53 -67 -13 66 104 65 -36 -115 -109 -22 61 72 6 -76 -105 -54 35 106 104 31 -52 -75 -13 80 115 58 -43 -110 -96 -21 49 65 11 -70 -112 -68 35 113 105 20 -61 -68 0 78 105 61 -31 -101 -102 -28 55 76 8 -85 -119 -61 39 106 90 22 -49 -65 -11 73 118 71 -32 -110 -100 -15 61 67 0 -77 -109 -65 25 100 100 27 -59 -77 -6 88 119 63 -35 -99 -91 -22 50 67 12 -77 -122 -75 30 107 94 14 -60 -64 0 79 113 73 -21 -98 -98 -22 62 76 5 -87 -120 -65 31 92 86 19 -53 -72 -12 79 124 79 -28 -103 -88 -10 61 63 1 -77 -115 -76 17 99 95 18 -65 -72 -1 91 120 70 -23 -90 -84 -20 54 73 11 -86 -129 -75 26 98 83 8 -59 -63 -4 78 120 81 -16 -95 -92 -13 68 72 0 -87 -120 -72 16 85 85 19 -59 -76 -10 88 130 77 -25 -90 -78 -9 59 65 9 -78 -125 -86 17 96 89 8 -69 -72 3 84 119 75 -13 -83 -86 -16 65 80 9 -91 -130 -75 23 86 74 8 -59 -69 -12 80 127 85 -16 -93 -82 0 70 70 0 -82 -121 -80 8 83 85 11 -70 -81 -4 92 126 76 -15 -81 -72 -8 59 73 13 -83 -130 -88 18 91 76 -1 -70 -71 -4 80 120 86 -4 -84 -84 -6 74 80 3 -88 -124 -75 12 75 74 9 -63 -80 -15 85 133 83 -17 -85 -72 1 66 72 10 -79 -124 -90 7 86 80 -1 -78 -79 -3 87 121 79 -7 -75 -76 -6 69 85 12 -91 -132 -81 17 79 67 -2 -65 -74 -13 77 128 90 -11 -87 -76 7 78 77 4 -83 -119 -84 3 76 78 4 -76 -87 -9 90 128 78 -12 -73 -66 -2 67 81 17 -81 -132 -89 15 85 69 -7 -74 -75 -8 78 120 90 -5 -79 -78 2 82 86 6 -91 -124 -78 6 73 69 3 -72 -84 -18 85 133 83 -14 -80 -64 8 71 78 14 -75 -126 -91 5 81 75 -8 -84 -82 -4 84 118 82 -3 -71 -72 -3 79 89 15 -90 -128 -81 14 74 61 -5 -69 -81 -19 78 131 91 -8 -82 -68 10 80 81 8 -80 -121 -87 -1 76 74 -1 -82 -89 -10 88 125 80 -9 -68 -65 1 73 87 21 -82 -132 -86 14 80 60 -11 -77 -78 -13 74 124 91 -3 -78 -72 10 86 85 8 -83 -120 -82 3 69 69 0 -76 -92 -17 85 131 82 -11 -71 -60 8 74 83 20 -74 -129 -89 7 82 66 -12 -83 -81 -9 79 121 86 2 -72 -72 3 85 89 12 -87 -124 -80 7 68 61 -3 -73 -87 -20 81 132 89 -11 -80 -62 12 77 80 16 -73 -122 -88 1 77 72 -10 -86 -85 -9 84 119 81 -3 -67 -67 0 80 93 18 -86 -130 -81 11 73 58 -10 -73 -84 -19 76 130 93 -8 -79 -66 14 82 80 11 -76 -119 -85 -1 73 72 -5 -85 -92 -12 87 122 78 -7 -68 -64 2 74 91 20 -83 -131 -86 12 78 61 -14 -77 -80 -16 73 125 90 -2 -79 -72 11 87 85 8 -82 -118 -80 1 67 69 -2 -80 -93 -16 89 129 82 -12 -72 -62 8 73 86 21 -78 -130 -91 9 81 65 -13 -79 -78 -10 74 121 89 0 -75 -73 7 85 89 9 -85 -124 -78 5 68 66 -1 -77 -90 -18 84 131 85 -13 -75 -62 10 75 81 19 -75 -126 -93 6 81 69 -14 -84 -80 -7 80 120 85 0 -74 -72 3 83 91 12 -89 -127 -79 10 71 64 -2 -72 -84 -19 82 134 87 -13 -80 -64 12 74 76 12 -75 -123 -92 4 82 73 -7 -84 -82 -7 84 121 82 -2 -71 -72 -1 78 91 13 -88 -130 -81 12 75 61 -4 -70 -83 -19 79 132 89 -12 -83 -68 10 76 77 8 -78 -122 -88 1 78 75 -3 -82 -84 -6 88 122 79 -6 -70 -70 -4 72 87 16 -87 -131 -83 14 75 63 -4 -68 -77 -15 78 131 92 -9 -84 -73 7 78 76 6 -78 -120 -86 0 79 76 5 -78 -85 -4 91 126 77 -10 -74 -70 -5 67 83 16 -87 -132 -83 16 83 66 -4 -66 -73 -11 76 128 90 -8 -85 -77 5 75 77 1 -84 -119 -83 4 77 78 5 -76 -84 -6 91 129 77 -14 -76 -69 -6 64 79 14 -86 -133 -85 16 86 70 -2 -67 -71 -9 80 125 88 -9 -87 -81 -1 74 76 1 -87 -120 -81 6 78 81 10 -68 -85 -6 91 129 78 -19 -79 -72 -9 59 74 15 -84 -132 -86 18 91 77 1 -65 -68 -1 77 123 86 -8 -89 -88 -6 71 74 0 -88 -120 -76 10 80 81 15 -66 -82 -6 90 129 75 -20 -84 -76 -10 59 72 13 -83 -131 -84 19 94 79 2 -64 -65 -2 77 122 82 -13 -94 -90 -11 69 74 -2 -88 -118 -74 14 85 86 19 -62 -77 -8 90 128 72 -22 -87 -81 -14 53 69 9 -83 -129 -82 24 99 86 9 -61 -64 -2 78 118 81 -16 -96 -93 -14 65 73 -2 -89 -119 -71 19 89 90 22 -57 -77 -5 91 129 70 -28 -94 -81 -17 50 68 11 -78 -127 -81 28 103 90 11 -59 -61 0 78 116 75 -20 -101 -99 -21 64 70 -2 -90 -115 -65 23 92 95 26 -57 -74 -9 87 124 64 -34 -98 -88 -21 47 65 12 -80 -122 -74 32 109 96 16 -57 -62 -1 77 112 70 -23 -106 -104 -22 63 70 0 -84 -110 -61 28 97 99 29 -55 -74 -9 85 120 60 -39 -102 -92 -24 48 65 12 -75 -119 -69 40 115 98 19 -55 -61 -6 70 107 68 -32 -112 -106 -23 61 69 -1 -79 -104 -57 33 104 105 32 -55 -75 -10 82 112 55 -46 -108 -97 -28 48 68 15 -71 -113 -61 46 118 100 18 -52 -63 -9 67 105 63 -38 -118 -110 -25 60 69 5 -73 -97 -51 37 106 110 33 -55 -78 -11 76 106 46 -47 -109 -100 -29 46 73 22 -68 -109 -54 52 121 101 21 -51 -64 -16 62 99 56 -43 -124 -112 -21 59 71 10 -62 -92 -47 42 115 114 33 -60 -81 -16 72 97 39 -54 -114 -104 -32 52 83 27 -63 -100 -47 58 124 102 23 -51 -70 -23 54 93 52 -49 -127 -110 -20 65 74 16 -55 -87 -45 47 120 115 28 -66 -84 -20 61 89 34 -53 -115 -106 -33 58 89 30 -57 -94 -38 62 124 100 23 -56 -81 -32 47 88 43 -58 -128 -108 -16 66 80 25 -47 -79 -40 50 123 114 22 -73 -88 -26 55 78 31 -54 -116 -108 -29 68 95 37 -55 -87 -30 62 118 98 22 -62 -90 -44 45 88 37 -62 -128 -101 -10 70 87 37 -38 -76 -40 53 126 108 15 -80 -94 -32 44 70 29 -51 -116 -109 -20 76 103 39 -47 -79 -26 60 112 98 18 -69 -101 -50 40 82 33 -64 -121 -93 -8 71 94 48 -31 -78 -39 56 124 98 5 -84 -98 -42 33 68 32 -49 -117 -103 -9 89 109 44 -40 -69 -25 54 108 93 10 -82 -111 -55 39 77 28 -61 -114 -85 -3 79 108 60 -29 -76 -37 57 119 90 -6 -90 -105 -51 25 68 37 -46 -113 -95 3 98 114 49 -33 -66 -31 45 103 90 3 -96 -121 -56 39 76 29 -54 -102 -79 2 88 120 63 -31 -80 -37 54 107 75 -13 -94 -111 -58 26 75 44 -45 -108 -81 18 104 114 52 -28 -69 -43 37 99 82 -11 -106 -123 -54 37 70 35 -40 -89 -73 9 100 127 61 -38 -84 -40 45 92 64 -15 -95 -118 -65 31 85 49 -42 -98 -67 25 103 115 56 -28 -77 -53 31 93 74 -23 -112 -120 -51 37 75 46 -26 -83 -69 18 111 129 56 -45 -84 -45 31 81 62 -20 -103 -127 -62 40 93 54 -31 -83 -55 27 103 119 59 -35 -93 -66 25 87 60 -33 -112 -116 -47 37 85 63 -16 -78 -65 28 116 122 45 -48 -90 -57 13 70 59 -22 -108 -127 -51 54 102 59 -22 -69 -52 24 100 121 54 -48 -106 -72 20 77 50 -33 -102 -110 -47 46 103 77 -11 -80 -56 32 109 110 36 -52 -100 -75 3 68 62 -24 -111 -116 -35 66 105 69 -8 -64 -53 19 101 116 40 -67 -115 -73 12 67 48 -23 -94 -106 -40 62 121 84 -10 -72 -50 30 96 97 32 -61 -116 -87 1 75 61 -24 -103 -99 -22 68 112 82 4 -65 -62 17 97 105 22 -79 -118 -77 2 63 57 -11 -88 -103 -30 78 126 80 -9 -66 -52 16 82 90 27 -73 -131 -90 8 77 57 -18 -82 -82 -16 73 124 91 0 -76 -69 12 87 84 8 -82 -119 -86 -2 70 73 -3 -82 -90 -8 88 124 80 -6 -70 -68 -3 72 86 15 -87 -134 -81 13 75 65 -1 -65 -76 -13 80 132 91 -13 -88 -73 4 68 68 5 -78 -124 -88 7 89 83 2 -71 -73 2 86 118 80 -5 -83 -86 -13 69 78 2 -93 -126 -73 17 83 83 19 -57 -75 -7 90 131 73 -26 -92 -83 -17 53 68 9 -82 -128 -80 26 101 88 12 -57 -61 -3 78 117 79 -22 -105 -100 -17 62 66 -2 -81 -110 -67 24 100 102 26 -61 -74 -1 86 112 59 -33 -99 -97 -30 51 73 11 -84 -119 -59 42 106 95 25 -46 -67 -15 73 117 64 -45 -117 -100 -22 51 61 13 -66 -104 -62 40 122 106 21 -59 -66 -5 66 96 53 -39 -116 -113 -32 62 77 10 -72 -96 -44 47 112 109 35 -55 -81 -23 71 99 41 -58 -116 -103 -29 49 79 29 -59 -100 -44 60 125 103 22 -55 -74 -28 48 91 46 -55 -129 -111 -17 66 80 23 -48 -81 -38 50 124 114 21 -71 -88 -26 53 77 29 -53 -117 -109 -25 71 99 36 -54 -82 -26 60 117 99 22 -64 -98 -46 43 85 31 -66 -123 -97 -12 67 95 46 -33 -79 -40 61 125 98 4 -81 -96 -44 30 71 35 -51 -122 -103 -3 90 103 42 -36 -68 -27 51 112 99 9 -92 -114 -49 39 70 26 -54 -104 -88 -5 87 118 59 -38 -77 -27 58 106 80 -4 -87 -113 -63 29 81 40 -55 -109 -76 15 93 110 60 -24 -73 -43 42 109 80 -15 -106 -114 -51 30 69 43 -34 -101 -82 13 108 122 52 -37 -73 -38 35 88 71 -10 -106 -130 -59 42 82 40 -38 -84 -59 17 101 127 64 -38 -92 -51 39 89 58 -29 -102 -119 -62 32 90 62 -28 -87 -61 31 108 115 52 -35 -85 -63 18 85 63 -31 -113 -119 -45 43 89 61 -10 -72 -60 24 113 125 45 -56 -97 -59 14 66 54 -23 -106 -122 -50 59 107 66 -19 -68 -47 25 99 114 49 -57 -114 -76 17 72 46 -31 -97 -105 -41 55 113 87 -7 -75 -55 31 101 101 30 -59 -109 -86 -1 68 59 -25 -104 -101 -22 71 110 80 1 -63 -61 13 96 105 21 -79 -120 -76 5 63 57 -11 -85 -99 -27 83 131 84 -10 -69 -52 13 77 89 23 -78 -133 -90 10 77 60 -15 -77 -78 -15 75 128 94 -3 -81 -72 11 79 76 6 -82 -121 -86 0 80 79 0 -78 -80 1 88 120 80 -7 -78 -82 -11 71 78 4 -92 -125 -75 13 80 80 16 -59 -78 -9 93 130 76 -23 -89 -79 -14 52 68 11 -82 -132 -81 27 100 86 11 -54 -62 -2 76 123 78 -26 -105 -94 -15 58 62 -1 -78 -112 -72 25 106 104 22 -62 -69 1 82 107 61 -29 -101 -107 -31 58 75 6 -86 -107 -53 41 104 102 34 -49 -76 -17 78 110 51 -51 -114 -99 -28 48 71 20 -65 -107 -52 53 125 103 24 -50 -69 -19 58 96 52 -52 -128 -110 -21 60 72 19 -52 -85 -48 49 126 114 24 -66 -82 -19 55 78 36 -51 -120 -114 -27 70 92 30 -57 -81 -28 58 116 106 26 -67 -98 -39 51 85 29 -62 -118 -97 -19 67 98 48 -41 -83 -31 65 124 95 8 -72 -94 -51 30 78 37 -58 -124 -95 -2 83 98 47 -27 -68 -38 52 119 99 -1 -94 -108 -46 31 67 31 -47 -109 -95 1 98 118 51 -37 -66 -29 46 99 86 0 -98 -124 -59 38 75 32 -47 -96 -74 6 97 125 65 -37 -84 -39 47 95 66 -18 -97 -121 -65 28 86 50 -39 -97 -65 29 104 115 60 -27 -81 -57 30 93 65 -29 -112 -117 -52 33 80 57 -19 -82 -68 28 116 122 46 -43 -85 -58 14 72 62 -22 -113 -126 -47 53 97 57 -18 -65 -54 22 107 126 50 -57 -106 -66 17 65 48 -24 -97 -116 -49 56 115 75 -14 -70 -47 30 95 107 40 -59 -120 -85 9 73 52 -32 -99 -99 -33 60 114 88 1 -72 -61 28 98 95 22 -68 -115 -86 -5 68 66 -15 -99 -96 -15 78 117 82 2 -67 -65 6 86 97 16 -88 -126 -80 4 65 63 -1 -74 -90 -17 88 135 83 -12 -73 -62 0 67 78 16 -85 -134 -87 18 83 68 -1 -62 -68 -11 81 131 90 -15 -91 -80 -1 63 66 2 -78 -125 -88 15 97 92 11 -67 -65 3 84 115 78 -15 -98 -100 -21 63 68 -4 -87 -114 -65 23 97 102 29 -57 -75 -2 87 115 58 -37 -102 -101 -31 49 72 10 -82 -112 -53 46 110 99 29 -47 -71 -19 71 111 56 -52 -119 -102 -24 49 68 19 -59 -104 -54 54 128 106 20 -54 -70 -20 52 93 51 -52 -129 -112 -19 65 75 18 -50 -82 -40 48 124 116 25 -71 -86 -24 52 78 30 -52 -119 -112 -24 74 99 33 -50 -74 -26 56 117 103 22 -73 -103 -44 46 76 25 -64 -113 -93 -17 73 106 54 -39 -80 -27 64 116 87 3 -79 -107 -58 28 77 35 -59 -116 -83 7 88 109 58 -22 -72 -41 50 113 86 -15 -98 -111 -55 24 68 41 -39 -105 -83 17 107 118 52 -30 -69 -42 33 94 79 -15 -110 -126 -51 37 75 41 -30 -82 -68 16 111 129 58 -44 -85 -45 28 77 58 -20 -106 -129 -61 45 96 57 -28 -74 -51 26 102 122 60 -47 -103 -65 24 74 47 -30 -101 -115 -51 45 108 75 -16 -77 -50 34 104 106 42 -50 -108 -83 6 73 55 -32 -105 -103 -32 59 110 85 1 -71 -60 25 103 99 22 -71 -112 -83 -4 64 62 -15 -98 -100 -18 81 119 79 0 -63 -63 6 87 97 16 -87 -125 -80 5 67 62 0 -75 -89 -15 88 134 79 -13 -72 -66 -1 66 79 15 -85 -135 -86 17 82 70 0 -61 -68 -11 82 133 88 -19 -94 -80 -6 59 65 4 -80 -124 -85 20 102 91 11 -61 -62 1 79 115 76 -19 -103 -101 -19 61 66 -2 -82 -108 -67 26 105 107 29 -60 -70 -2 80 104 54 -34 -106 -109 -33 56 76 8 -78 -102 -46 43 109 106 36 -52 -81 -19 73 101 41 -56 -116 -103 -34 52 81 28 -61 -97 -39 65 121 103 26 -53 -80 -35 50 93 39 -63 -129 -101 -16 62 84 36 -39 -83 -39 60 128 105 10 -71 -87 -38 35 73 37 -55 -126 -105 -6 84 96 42 -33 -66 -35 51 118 102 3 -91 -109 -45 33 64 31 -48 -110 -95 -2 97 119 49 -34 -67 -30 47 102 86 -3 -100 -126 -59 36 74 32 -45 -92 -73 7 98 129 63 -37 -82 -38 44 90 64 -17 -99 -125 -65 36 89 50 -39 -86 -55 26 103 120 64 -36 -93 -60 30 85 53 -34 -105 -116 -57 38 98 71 -18 -82 -54 36 109 111 48 -45 -100 -76 10 76 57 -35 -110 -109 -35 53 103 79 -3 -71 -57 27 108 106 26 -64 -108 -79 -3 65 62 -19 -103 -107 -22 75 116 80 1 -62 -59 11 93 100 20 -84 -125 -80 4 63 61 -5 -79 -94 -17 90 132 82 -11 -70 -62 0 69 83 15 -88 -134 -85 16 80 66 3 -62 -74 -11 85 136 86 -20 -90 -73 -7 57 66 7 -81 -130 -84 24 100 86 8 -56 -60 -4 78 122 78 -25 -110 -97 -14 58 59 2 -75 -112 -72 29 113 107 21 -60 -63 0 74 103 58 -34 -114 -112 -26 59 70 5 -73 -96 -48 43 115 113 33 -59 -78 -14 70 90 38 -50 -115 -114 -33 60 86 23 -64 -87 -31 58 116 107 30 -62 -93 -33 56 86 28 -62 -119 -101 -24 63 98 45 -45 -84 -28 67 118 96 15 -68 -100 -54 35 80 32 -66 -120 -90 -4 78 102 58 -27 -76 -37 58 118 85 -8 -91 -107 -57 23 75 42 -49 -114 -83 16 100 112 55 -24 -72 -44 40 104 81 -20 -110 -118 -54 29 71 49 -30 -92 -74 24 115 121 50 -37 -76 -50 23 83 67 -22 -115 -126 -47 47 83 54 -17 -70 -62 22 115 126 47 -55 -95 -59 12 66 54 -20 -108 -124 -44 64 108 66 -11 -61 -49 22 100 117 40 -68 -118 -75 10 63 46 -20 -90 -104 -36 72 127 83 -10 -67 -47 20 85 95 29 -75 -132 -89 11 73 56 -16 -77 -81 -19 77 133 92 -7 -81 -63 11 73 73 9 -77 -129 -95 8 88 75 -4 -69 -67 -3 80 124 88 -11 -94 -88 -7 66 64 -3 -82 -118 -80 16 99 97 17 -62 -65 6 83 111 72 -21 -104 -107 -23 60 70 -3 -82 -104 -58 32 106 109 31 -59 -74 -4 79 101 49 -42 -110 -111 -36 57 79 13 -72 -97 -41 52 114 107 36 -55 -84 -25 66 91 33 -61 -119 -106 -29 58 90 36 -55 -89 -31 65 122 102 20 -62 -94 -46 43 84 30 -67 -122 -95 -11 69 99 51 -32 -81 -34 65 120 89 1 -77 -105 -57 25 75 37 -57 -116 -87 9 91 106 57 -22 -72 -43 48 110 78 -18 -102 -112 -57 25 71 47 -38 -101 -76 22 110 118 56 -28 -76 -52 27 93 69 -27 -116 -123 -52 36 80 57 -18 -80 -65 28 118 120 45 -45 -87 -63 9 72 62 -26 -116 -122 -42 55 99 67 -4 -63 -57 22 109 118 34 -67 -107 -71 3 58 53 -18 -99 -112 -30 76 118 78 -4 -60 -53 10 90 103 26 -83 -128 -81 7 62 57 -7 -81 -90 -21 87 134 84 -10 -71 -61 2 68 83 16 -88 -136 -85 16 80 67 4 -61 -73 -11 87 133 83 -21 -90 -78 -10 54 65 7 -82 -128 -82 28 104 89 13 -52 -60 -5 76 119 75 -34 -112 -99 -19 52 61 5 -70 -110 -67 41 121 106 20 -55 -63 -8 65 100 58 -45 -125 -115 -23 60 69 14 -59 -88 -47 48 125 116 23 -66 -79 -19 50 78 40 -51 -125 -115 -22 74 89 27 -46 -70 -31 53 121 111 18 -80 -102 -38 40 69 26 -55 -114 -103 -14 87 110 48 -39 -66 -22 50 106 93 5 -96 -121 -54 37 72 27 -47 -97 -81 1 99 127 61 -36 -75 -33 43 91 70 -12 -102 -131 -63 38 84 40 -38 -82 -59 19 104 128 64 -44 -94 -49 31 76 51 -22 -102 -123 -60 48 105 63 -23 -70 -46 29 101 115 52 -54 -112 -75 15 71 44 -29 -97 -107 -45 59 120 85 -10 -70 -47 28 91 95 33 -65 -125 -91 6 73 53 -23 -86 -84 -23 72 127 94 -5 -78 -61 15 79 77 12 -78 -129 -94 5 86 74 -5 -75 -70 -2 81 127 89 -9 -91 -84 -2 65 65 -2 -81 -121 -82 16 99 96 15 -64 -62 4 82 111 73 -21 -106 -106 -23 60 65 -1 -79 -106 -61 30 111 112 28 -59 -71 -3 72 98 51 -43 -115 -117 -34 60 77 12 -68 -87 -39 49 118 116 32 -63 -86 -20 58 81 30 -55 -117 -113 -28 71 95 31 -52 -74 -23 58 115 105 24 -75 -107 -44 45 73 23 -60 -112 -94 -13 84 116 55 -38 -73 -24 57 104 85 4 -90 -121 -61 36 75 30 -52 -95 -71 6 95 126 65 -36 -83 -39 45 90 62 -17 -100 -127 -67 38 91 49 -38 -83 -54 24 103 124 62 -43 -99 -59 28 75 47 -30 -103 -119 -57 47 108 70 -20 -70 -45 32 100 109 47 -56 -116 -82 11 72 46 -30 -96 -99 -35 63 124 89 -9 -72 -52 25 88 90 27 -70 -129 -93 3 78 59 -20 -81 -82 -14 76 128 95 -7 -82 -69 10 72 72 6 -80 -128 -91 8 92 81 0 -65 -63 -1 80 123 85 -17 -99 -92 -12 61 62 -3 -80 -115 -76 23 109 104 19 -58 -61 0 75 106 67 -33 -117 -110 -23 58 66 5 -68 -94 -52 40 124 114 27 -62 -73 -11 59 84 44 -45 -122 -116 -26 67 82 21 -53 -75 -34 50 123 114 24 -74 -94 -29 45 70 26 -53 -119 -110 -17 83 107 40 -37 -66 -25 52 113 99 11 -92 -116 -49 37 67 25 -48 -102 -90 1 101 125 54 -36 -69 -30 41 92 79 -10 -106 -128 -58 40 76 38 -32 -82 -68 14 110 133 58 -43 -87 -49 26 74 57 -18 -110 -129 -55 53 99 59 -17 -66 -50 22 106 124 45 -63 -110 -67 10 62 50 -21 -99 -115 -39 71 118 76 -5 -58 -51 15 90 104 27 -80 -129 -82 8 63 55 -10 -77 -94 -20 86 134 82 -11 -70 -61 1 67 82 14 -89 -137 -84 18 81 69 9 -56 -73 -11 88 133 80 -26 -90 -80 -17 51 67 9 -87 -127 -70 36 103 89 24 -46 -64 -11 79 120 64 -46 -115 -98 -25 45 65 16 -68 -110 -52 56 124 102 27 -49 -71 -27 56 97 44 -61 -127 -104 -23 54 78 35 -45 -88 -40 64 129 101 15 -64 -89 -45 35 80 35 -63 -128 -96 -7 76 98 54 -27 -75 -36 60 121 88 -8 -86 -106 -60 24 77 41 -54 -114 -80 18 98 113 62 -23 -77 -46 45 102 70 -28 -107 -116 -61 27 81 54 -31 -92 -61 32 110 117 55 -34 -91 -66 20 83 55 -37 -110 -112 -50 42 100 79 -9 -76 -55 36 107 107 37 -53 -108 -87 2 71 56 -31 -100 -96 -26 65 117 91 1 -73 -60 24 91 86 15 -72 -123 -94 -1 78 69 -13 -81 -77 -5 80 125 92 -4 -84 -78 1 73 68 -3 -83 -124 -87 12 95 89 9 -63 -63 5 83 116 78 -19 -105 -102 -19 61 61 -2 -76 -108 -67 29 115 110 27 -57 -65 -2 68 96 55 -41 -121 -117 -27 60 72 11 -60 -85 -45 48 126 118 25 -70 -80 -23 50 76 37 -51 -127 -113 -19 76 93 31 -41 -66 -30 51 120 107 10 -88 -103 -43 32 64 30 -50 -115 -100 1 99 112 50 -30 -64 -33 43 104 89 -13 -108 -121 -52 30 68 41 -32 -92 -76 20 114 124 54 -36 -75 -51 22 82 68 -25 -115 -123 -46 45 86 62 -11 -71 -61 28 116 118 38 -55 -97 -72 1 64 59 -25 -111 -112 -27 65 107 78 4 -62 -60 19 101 101 16 -77 -117 -84 -6 66 68 -9 -91 -90 -8 86 124 84 2 -70 -77 -1 80 81 0 -92 -121 -83 5 81 88 13 -69 -74 5 91 120 75 -14 -92 -98 -23 63 70 -6 -89 -110 -62 26 101 108 30 -59 -72 -2 79 103 52 -37 -112 -114 -34 59 77 9 -70 -90 -41 44 120 115 31 -63 -85 -18 58 78 31 -52 -122 -116 -26 74 94 29 -49 -71 -25 55 119 108 17 -85 -107 -39 40 66 24 -52 -110 -100 -7 95 116 49 -34 -64 -27 44 102 87 -5 -105 -125 -54 33 69 35 -32 -90 -77 15 113 129 55 -38 -77 -44 24 78 67 -21 -116 -127 -49 48 87 56 -14 -68 -59 25 115 124 40 -57 -100 -68 4 62 58 -23 -110 -114 -30 70 111 77 3 -60 -59 17 98 104 18 -78 -118 -81 -4 65 66 -7 -89 -91 -6 88 120 83 3 -73 -77 -3 78 81 -2 -92 -121 -79 6 82 88 16 -68 -74 4 91 119 71 -14 -94 -101 -27 61 68 -3 -87 -109 -62 28 106 110 32 -58 -71 -2 79 98 50 -40 -115 -116 -32 61 78 11 -64 -87 -38 48 121 117 30 -69 -85 -22 53 74 31 -53 -121 -112 -22 78 98 33 -42 -67 -27 54 117 105 12 -91 -111 -45 36 63 28 -47 -109 -96 1 103 118 50 -31 -65 -34 37 98 83 -13 -110 -125 -52 32 73 43 -28 -87 -71 23 117 126 50 -40 -81 -57 14 75 62 -29 -119 -122 -44 49 92 68 -5 -70 -59 28 113 113 33 -61 -103 -80 -5 67 60 -25 -105 -101 -19 72 114 87 7 -71 -64 15 94 91 10 -77 -120 -90 -4 74 73 -4 -80 -77 2 84 124 88 -1 -85 -86 -6 68 66 -5 -84 -118 -79 15 99 98 15 -62 -62 3 80 109 70 -27 -111 -107 -22 59 61 0 -71 -101 -59 37 123 116 26 -59 -69 -11 57 87 50 -51 -129 -118 -21 65 79 23 -45 -77 -38 54 130 112 14 -75 -88 -36 31 70 36 -55 -125 -102 -1 86 99 47 -25 -67 -35 50 118 90 -11 -98 -110 -56 21 70 43 -40 -105 -77 23 105 116 59 -26 -79 -51 32 95 65 -31 -111 -117 -55 31 90 66 -21 -84 -55 36 110 113 49 -41 -102 -76 11 74 50 -36 -105 -105 -41 56 115 89 -5 -73 -49 30 93 91 28 -65 -125 -94 4 77 58 -21 -79 -81 -17 77 131 95 -9 -82 -67 7 67 68 9 -83 -134 -88 17 92 81 6 -55 -62 -7 82 128 79 -31 -104 -90 -17 47 61 10 -76 -122 -65 44 115 99 24 -44 -65 -18 67 109 52 -56 -122 -102 -27 49 75 29 -55 -96 -42 65 126 103 22 -56 -86 -40 45 87 32 -69 -123 -98 -14 67 101 52 -37 -79 -28 64 115 87 4 -81 -114 -64 31 79 31 -58 -105 -73 8 92 124 66 -33 -81 -38 45 89 64 -18 -103 -128 -64 41 91 49 -33 -75 -53 25 104 128 58 -51 -100 -59 19 66 47 -22 -103 -121 -46 65 114 70 -7 -57 -49 17 97 112 33 -78 -122 -78 2 60 57 -8 -86 -100 -17 90 128 80 -5 -67 -68 -3 75 86 4 -96 -129 -78 9 77 82 18 -65 -76 0 95 124 71 -21 -89 -96 -26 57 71 -2 -88 -111 -59 31 104 109 33 -56 -73 -4 76 98 48 -41 -114 -115 -35 62 79 10 -63 -85 -37 49 120 117 26 -73 -88 -26 48 71 31 -53 -121 -112 -16 81 100 39 -35 -65 -30 48 116 99 2 -97 -110 -47 27 63 34 -43 -107 -89 11 108 118 54 -26 -66 -46 33 97 75 -28 -114 -120 -53 30 80 60 -18 -86 -62 34 115 115 48 -40 -95 -73 10 78 56 -37 -110 -106 -38 53 110 85 -3 -74 -55 33 97 96 27 -64 -124 -94 1 76 56 -22 -83 -80 -16 75 131 94 -5 -82 -67 7 68 71 8 -81 -133 -89 16 94 78 4 -55 -61 -9 79 130 79 -31 -103 -89 -20 45 61 11 -78 -120 -64 46 115 101 26 -47 -67 -20 68 107 49 -59 -121 -103 -28 51 78 33 -56 -96 -35 67 123 101 24 -61 -95 -44 46 82 27 -67 -116 -95 -16 75 113 56 -38 -75 -24 62 108 86 4 -88 -121 -62 35 75 27 -48 -92 -72 8 101 130 63 -39 -80 -41 35 80 64 -17 -112 -132 -56 48 91 52 -17 -67 -55 22 110 126 42 -60 -101 -67 4 60 54 -22 -106 -112 -28 72 111 77 5 -62 -62 16 97 99 15 -83 -119 -84 -3 69 70 -4 -85 -84 0 89 123 87 -1 -84 -85 -6 71 70 -7 -86 -119 -81 14 96 98 17 -61 -62 5 78 111 71 -29 -112 -108 -22 56 63 3 -69 -100 -58 44 124 113 24 -58 -68 -19 52 87 47 -56 -130 -111 -17 63 79 33 -36 -80 -38 62 129 102 6 -74 -94 -48 28 73 36 -61 -122 -88 5 85 108 63 -24 -78 -38 54 106 71 -17 -97 -118 -69 28 85 46 -44 -89 -57 25 102 123 63 -38 -97 -57 29 76 46 -28 -103 -121 -57 54 109 69 -15 -66 -45 24 99 113 44 -69 -122 -78 7 57 49 -14 -88 -102 -25 86 129 81 -4 -65 -61 2 78 89 9 -93 -130 -79 9 75 77 13 -67 -78 2 93 125 72 -17 -88 -97 -25 62 70 -5 -90 -111 -62 30 104 112 33 -60 -70 -1 74 96 51 -41 -117 -118 -29 61 75 13 -59 -80 -38 51 127 117 22 -71 -87 -29 42 71 36 -55 -129 -110 -8 83 96 43 -28 -66 -35 54 120 94 -9 -94 -108 -58 21 68 43 -46 -109 -77 22 103 115 61 -25 -81 -54 35 95 58 -34 -106 -119 -60 34 96 66 -25 -79 -49 36 102 112 51 -50 -114 -77 15 68 43 -31 -93 -105 -39 69 128 85 -8 -66 -48 15 81 92 23 -82 -135 -84 10 68 60 1 -68 -83 -12 91 133 79 -16 -78 -77 -18 57 76 3 -94 -126 -65 27 93 95 30 -54 -73 -1 86 111 54 -36 -106 -108 -35 57 78 10 -74 -93 -40 46 118 116 32 -63 -84 -19 56 77 32 -52 -124 -114 -22 77 94 34 -40 -67 -30 53 121 105 5 -91 -106 -47 27 63 35 -47 -113 -89 14 105 114 56 -23 -69 -47 36 101 71 -28 -109 -117 -58 30 86 62 -27 -87 -56 36 109 114 54 -40 -102 -76 14 75 47 -34 -100 -107 -42 58 120 83 -10 -68 -44 24 88 95 30 -74 -130 -89 8 69 55 -10 -72 -85 -18 87 138 84 -14 -77 -69 -9 63 77 7 -95 -132 -73 23 87 85 26 -52 -73 -4 91 120 58 -37 -102 -103 -34 53 76 6 -80 -99 -42 45 113 113 35 -60 -82 -16 61 81 34 -52 -122 -116 -25 74 93 29 -44 -69 -28 54 124 109 9 -89 -104 -44 29 64 32 -49 -117 -93 9 100 113 54 -24 -68 -43 42 103 75 -24 -109 -116 -57 26 82 60 -30 -90 -58 36 109 113 57 -37 -99 -74 17 77 48 -36 -102 -108 -47 56 117 84 -11 -65 -45 27 89 98 33 -74 -132 -88 9 67 53 -10 -74 -86 -20 87 135 83 -11 -74 -67 -9 62 79 9 -97 -132 -72 21 86 87 24 -55 -74 -3 90 116 59 -31 -101 -106 -34 54 74 4 -79 -98 -47 41 116 115 35 -62 -80 -14 60 82 36 -50 -124 -116 -25 73 92 31 -40 -67 -31 53 123 109 7 -89 -100 -47 28 65 38 -52 -118 -90 13 101 111 59 -21 -72 -45 43 106 71 -26 -105 -117 -63 28 86 59 -31 -87 -53 33 104 117 57 -41 -105 -71 20 71 46 -30 -99 -112 -46 63 121 80 -11 -64 -45 21 87 102 29 -82 -131 -84 6 64 58 -1 -74 -91 -13 93 131 80 -8 -73 -77 -15 66 78 1 -97 -123 -71 17 89 96 26 -59 -71 4 88 107 59 -29 -108 -113 -31 58 70 2 -70 -92 -48 43 123 117 27 -63 -75 -19 50 78 40 -56 -129 -113 -14 74 89 39 -32 -71 -37 61 127 98 -3 -85 -102 -57 24 73 39 -53 -113 -78 15 97 116 68 -25 -82 -44 45 94 58 -24 -102 -124 -65 37 95 57 -28 -73 -47 27 103 125 55 -56 -108 -68 13 61 48 -23 -99 -114 -33 76 119 78 -3 -58 -57 10 91 100 14 -88 -126 -84 -1 67 71 2 -78 -83 2 92 122 82 -7 -86 -92 -13 67 66 -8 -85 -114 -74 20 107 105 20 -58 -63 0 69 102 64 -40 -126 -109 -21 56 67 19 -53 -91 -47 56 133 107 19 -60 -81 -37 39 83 37 -67 -127 -98 -11 72 98 56 -31 -80 -30 63 113 81 -3 -87 -120 -67 32 80 32 -48 -93 -67 13 101 131 64 -40 -86 -43 29 73 57 -21 -111 -133 -50 53 95 60 -11 -62 -57 24 111 118 32 -66 -106 -78 -4 63 60 -19 -102 -97 -13 79 118 91 5 -72 -68 11 84 75 1 -80 -124 -92 5 88 81 0 -64 -62 -1 81 125 84 -24 -104 -91 -16 50 60 8 -75 -116 -66 46 116 101 27 -44 -69 -22 67 105 44 -62 -122 -103 -30 54 86 36 -53 -86 -29 63 119 100 24 -71 -108 -48 43 74 23 -59 -110 -93 -10 92 122 54 -35 -68 -29 43 97 80 -10 -112 -126 -54 33 70 46 -23 -86 -69 27 117 122 47 -41 -87 -68 9 77 60 -36 -111 -108 -37 53 108 85 -3 -72 -52 32 95 93 27 -66 -129 -97 4 75 56 -14 -74 -78 -16 81 137 88 -17 -82 -69 -8 58 72 9 -92 -133 -72 30 92 87 27 -49 -71 -8 89 117 57 -40 -105 -104 -38 53 77 11 -74 -95 -39 49 116 114 33 -63 -86 -20 53 76 32 -54 -122 -112 -16 81 98 36 -34 -63 -30 52 120 98 -5 -95 -107 -53 23 68 42 -46 -108 -74 22 103 116 62 -24 -82 -56 34 93 56 -31 -103 -119 -62 39 103 66 -23 -72 -44 27 100 116 47 -63 -119 -77 10 61 47 -16 -91 -104 -28 83 127 83 -3 -61 -63 2 79 88 4 -94 -127 -82 3 76 84 13 -68 -74 7 91 117 75 -15 -99 -104 -23 61 63 -5 -78 -104 -66 34 121 114 24 -55 -65 -15 58 92 52 -55 -131 -112 -19 57 79 34 -41 -84 -37 67 127 98 10 -71 -99 -56 31 78 30 -65 -112 -82 -2 86 122 66 -35 -79 -30 48 93 68 -11 -104 -132 -63 41 82 45 -24 -73 -60 23 115 129 47 -53 -93 -64 4 67 58 -27 -112 -111 -26 64 108 87 7 -69 -61 24 97 90 13 -73 -124 -95 1 80 70 -12 -74 -69 -7 80 132 91 -15 -93 -79 -6 52 62 8 -83 -126 -73 37 105 92 27 -43 -69 -14 78 112 50 -53 -115 -104 -36 48 82 23 -65 -90 -31 58 119 110 31 -69 -100 -35 48 71 23 -56 -116 -108 -10 89 112 46 -32 -62 -31 46 110 91 -11 -106 -118 -55 24 71 48 -34 -98 -68 31 111 118 58 -32 -91 -65 23 84 49 -36 -107 -114 -49 49 113 80 -11 -67 -44 28 90 104 36 -74 -129 -84 9 62 54 -8 -77 -93 -16 93 131 79 -9 -70 -75 -12 69 79 -1 -96 -122 -73 15 92 98 25 -61 -65 3 84 105 63 -31 -114 -113 -27 59 64 8 -61 -90 -53 51 130 112 21 -62 -75 -28 42 82 40 -65 -131 -100 -11 71 96 52 -30 -78 -32 64 116 82 -1 -86 -118 -65 33 79 34 -50 -91 -68 12 103 134 61 -40 -83 -45 26 71 61 -24 -114 -128 -47 54 96 65 -6 -67 -59 27 110 110 28 -65 -109 -86 -6 68 61 -22 -94 -86 -11 76 124 96 -1 -81 -68 8 69 69 6 -83 -132 -89 20 96 80 12 -51 -64 -8 82 127 66 -42 -107 -96 -30 46 73 16 -76 -109 -44 53 116 106 37 -56 -86 -25 62 83 27 -55 -118 -112 -27 78 100 36 -41 -65 -27 52 117 101 1 -96 -110 -48 24 65 39 -43 -107 -82 22 108 116 59 -24 -80 -57 32 90 58 -33 -108 -117 -60 41 104 70 -20 -71 -42 30 99 115 45 -66 -122 -77 9 60 49 -15 -90 -104 -23 84 128 81 -2 -64 -67 -3 77 84 0 -94 -124 -81 7 84 91 14 -66 -66 7 82 114 73 -22 -111 -108 -22 55 60 4 -68 -103 -61 48 129 108 23 -51 -70 -26 49 91 42 -66 -129 -101 -19 61 93 48 -40 -80 -27 66 115 89 11 -83 -118 -61 36 73 25 -51 -97 -80 7 105 132 58 -36 -74 -42 26 82 68 -26 -118 -126 -45 43 87 67 -8 -73 -58 34 112 108 35 -56 -108 -88 2 75 53 -30 -91 -87 -23 71 134 93 -11 -76 -60 7 68 76 14 -88 -138 -83 21 84 78 21 -51 -72 -5 94 123 63 -32 -99 -101 -33 54 74 4 -79 -98 -45 42 117 116 33 -63 -78 -14 56 77 37 -53 -128 -113 -15 77 91 37 -31 -69 -35 57 127 96 -6 -89 -104 -62 24 76 41 -53 -107 -69 18 97 122 69 -31 -89 -46 37 79 52 -22 -107 -129 -57 53 100 61 -14 -61 -52 20 108 119 35 -70 -111 -78 -4 63 64 -15 -97 -92 -10 80 120 90 4 -77 -77 7 76 70 0 -80 -126 -89 15 100 85 7 -54 -61 -7 79 123 70 -42 -113 -95 -27 43 69 18 -72 -108 -43 57 118 106 34 -53 -88 -29 58 83 25 -59 -117 -107 -24 81 106 41 -41 -65 -27 51 112 99 -1 -102 -116 -51 26 66 40 -38 -103 -77 26 112 118 59 -26 -85 -62 28 86 51 -35 -106 -117 -55 48 110 73 -16 -67 -42 26 96 111 39 -73 -127 -78 5 59 55 -7 -83 -94 -12 92 128 82 -2 -71 -78 -11 73 76 -5 -91 -118 -78 13 99 101 19 -59 -62 1 74 107 69 -38 -122 -109 -22 51 63 18 -56 -98 -49 61 128 103 23 -55 -86 -40 45 83 29 -69 -118 -96 -16 77 113 55 -39 -71 -24 56 100 85 -1 -103 -129 -56 35 69 38 -32 -86 -73 24 118 125 48 -36 -84 -66 13 78 57 -38 -111 -108 -43 49 111 86 -5 -72 -48 29 90 93 32 -74 -133 -90 9 70 58 -6 -69 -83 -15 93 135 79 -15 -79 -80 -22 59 75 -1 -94 -119 -65 26 99 106 31 -58 -69 0 73 96 52 -41 -124 -118 -24 61 71 21 -48 -81 -44 60 132 107 11 -70 -89 -47 30 78 33 -65 -119 -86 3 84 119 68 -32 -78 -32 51 93 70 -12 -105 -130 -64 41 82 45 -23 -72 -61 21 115 127 45 -52 -94 -69 2 67 59 -30 -108 -104 -26 64 117 91 1 -74 -60 21 84 79 16 -77 -132 -95 11 82 68 2 -57 -69 -9 89 134 76 -29 -94 -89 -28 47 71 6 -87 -111 -53 41 108 111 37 -57 -79 -11 66 85 37 -51 -123 -117 -24 73 87 30 -40 -71 -35 56 127 103 1 -85 -102 -55 24 73 39 -56 -112 -74 16 96 119 71 -28 -87 -45 38 80 55 -22 -104 -131 -59 51 97 58 -12 -64 -52 23 109 118 33 -69 -108 -78 -6 63 61 -19 -98 -92 -11 80 122 96 2 -80 -74 8 74 67 7 -81 -131 -88 21 99 84 15 -49 -62 -10 83 126 63 -46 -108 -99 -35 45 74 17 -74 -99 -37 54 115 113 36 -64 -90 -26 52 72 27 -52 -120 -110 -13 88 103 44 -29 -64 -35 50 117 87 -14 -99 -113 -62 23 77 49 -40 -94 -59 27 104 123 64 -40 -99 -60 25 70 45 -26 -102 -122 -45 66 114 70 -3 -57 -54 16 98 103 14 -81 -121 -84 -6 71 73 -6 -80 -74 0 83 124 89 -11 -94 -86 -8 57 58 3 -78 -122 -73 42 113 96 27 -43 -66 -19 70 107 45 -57 -119 -105 -33 53 88 30 -59 -82 -23 60 116 108 22 -83 -109 -41 36 62 29 -46 -113 -95 7 104 115 54 -23 -69 -48 37 100 66 -30 -107 -118 -62 33 95 64 -25 -76 -46 31 102 118 51 -60 -119 -74 9 61 48 -15 -94 -107 -23 85 124 82 3 -66 -71 0 81 80 0 -87 -122 -85 6 91 90 10 -64 -59 3 77 119 75 -35 -115 -99 -23 47 62 15 -67 -107 -47 59 123 102 30 -52 -86 -34 53 85 25 -63 -116 -104 -23 80 111 46 -40 -66 -24 51 109 95 -1 -105 -120 -53 27 68 45 -33 -99 -69 30 111 118 59 -32 -92 -67 21 79 47 -35 -100 -115 -50 59 118 79 -11 -60 -45 16 90 105 24 -85 -127 -79 1 64 70 1 -79 -81 -1 91 122 83 -6 -90 -94 -14 63 63 -3 -81 -114 -76 31 118 103 22 -48 -61 -17 61 104 49 -60 -125 -103 -29 53 86 41 -52 -86 -27 66 116 103 21 -79 -111 -50 38 67 23 -48 -106 -92 6 107 122 53 -27 -69 -47 32 95 68 -32 -113 -117 -56 31 95 73 -21 -76 -45 35 98 111 45 -58 -121 -80 10 61 49 -15 -87 -101 -21 87 130 83 -2 -65 -74 -6 74 80 -5 -94 -122 -80 10 94 98 18 -63 -60 3 76 111 69 -37 -122 -106 -23 49 64 19 -58 -101 -45 66 126 103 27 -57 -92 -43 48 82 24 -64 -114 -97 -17 87 118 52 -37 -65 -27 44 101 87 -11 -113 -124 -53 28 74 54 -26 -91 -64 35 112 115 55 -37 -100 -76 13 74 45 -31 -97 -108 -41 71 126 82 -8 -61 -52 8 81 94 13 -93 -129 -81 2 70 81 10 -70 -74 5 88 117 78 -17 -106 -104 -20 56 60 3 -69 -108 -62 47 126 105 22 -49 -71 -27 54 93 37 -68 -123 -99 -26 64 103 45 -45 -75 -20 59 110 96 8 -96 -121 -53 31 66 35 -36 -97 -80 20 115 121 54 -28 -81 -63 22 83 55 -37 -106 -112 -50 50 113 80 -13 -67 -42 22 91 104 33 -80 -128 -82 3 63 62 0 -78 -86 -5 93 124 81 -5 -85 -90 -15 65 66 -5 -82 -114 -75 29 114 106 20 -51 -61 -12 61 105 52 -60 -127 -103 -27 52 85 37 -51 -84 -26 66 117 100 19 -79 -113 -49 40 66 23 -48 -106 -91 6 107 122 53 -28 -71 -50 30 94 65 -34 -111 -115 -55 34 98 74 -18 -76 -45 33 98 112 46 -67 -123 -78 7 60 50 -10 -87 -100 -15 89 125 83 0 -72 -80 -7 73 74 -7 -88 -119 -83 15 103 100 17 -55 -57 -3 70 112 63 -46 -122 -102 -25 46 74 28 -60 -95 -35 66 120 104 29 -64 -104 -43 48 72 22 -56 -112 -100 -5 98 119 49 -28 -64 -37 40 101 77 -25 -112 -119 -58 27 87 63 -25 -85 -48 36 103 116 54 -53 -116 -75 11 61 45 -18 -94 -108 -26 83 124 79 2 -64 -68 1 82 81 -2 -88 -122 -86 6 93 93 9 -59 -61 1 76 119 75 -38 -116 -101 -24 44 65 21 -67 -105 -44 61 119 105 34 -60 -92 -37 53 76 22 -59 -115 -105 -15 91 112 46 -30 -62 -33 44 113 84 -17 -108 -115 -60 25 79 55 -33 -90 -56 32 103 123 60 -46 -108 -66 17 62 46 -21 -98 -116 -33 75 120 77 2 -59 -65 7 91 87 3 -84 -121 -90 2 87 84 2 -65 -61 0 79 125 81 -32 -111 -92 -25 43 65 14 -75 -112 -49 57 115 105 34 -54 -88 -28 61 79 27 -55 -119 -110 -18 84 102 41 -31 -62 -33 50 117 91 -13 -100 -114 -61 20 80 49 -42 -94 -56 27 101 123 64 -42 -102 -60 21 65 48 -21 -105 -120 -35 72 112 78 4 -62 -63 16 95 89 10 -80 -122 -95 0 84 75 -3 -66 -66 -4 83 131 83 -28 -104 -88 -23 43 68 11 -81 -114 -48 50 113 109 38 -57 -84 -18 62 80 31 -53 -121 -116 -20 81 94 37 -33 -67 -36 55 122 91 -10 -91 -109 -66 23 78 42 -47 -94 -61 21 102 129 63 -41 -93 -54 20 63 55 -22 -113 -121 -35 64 106 79 6 -65 -62 23 99 90 13 -73 -126 -95 4 82 67 -5 -63 -68 -8 85 134 79 -27 -94 -86 -26 48 71 7 -88 -111 -51 40 107 111 36 -59 -77 -12 61 81 38 -48 -129 -115 -17 73 89 41 -30 -73 -37 62 122 88 -5 -84 -114 -67 28 80 34 -51 -91 -63 14 106 135 60 -43 -86 -52 17 70 61 -27 -116 -116 -34 56 103 85 2 -74 -56 30 95 87 22 -72 -133 -96 8 77 62 0 -60 -77 -12 92 134 74 -23 -87 -90 -27 54 73 0 -88 -106 -56 34 114 116 28 -60 -70 -11 54 83 46 -57 -134 -108 -13 65 87 46 -34 -79 -30 66 118 85 5 -86 -120 -64 36 74 29 -42 -89 -75 14 113 131 54 -40 -81 -57 14 79 60 -37 -114 -110 -40 50 112 88 -8 -71 -47 27 88 92 26 -80 -135 -84 9 67 64 8 -67 -81 -2 98 126 73 -14 -91 -99 -22 59 65 -4 -75 -106 -63 38 124 110 20 -53 -66 -25 53 94 42 -65 -127 -98 -23 60 99 49 -44 -77 -21 60 108 93 8 -96 -123 -53 33 67 36 -33 -95 -76 26 115 119 55 -32 -89 -67 22 80 49 -36 -102 -112 -50 59 121 80 -8 -62 -50 14 87 102 20 -90 -126 -80 0 68 79 6 -77 -71 7 88 120 83 -15 -104 -99 -17 53 58 6 -71 -113 -61 52 121 102 28 -46 -78 -29 61 91 29 -63 -116 -106 -26 73 107 41 -39 -65 -26 49 113 98 -7 -102 -114 -55 21 73 48 -39 -100 -61 30 105 120 65 -39 -102 -64 21 67 45 -23 -100 -118 -39 72 115 77 5 -60 -62 12 94 89 7 -82 -122 -91 0 85 78 -2 -64 -62 -4 82 128 80 -34 -104 -92 -26 42 69 14 -78 -109 -46 50 113 112 37 -62 -86 -20 55 75 32 -53 -125 -112 -11 83 96 46 -25 -70 -39 55 116 80 -15 -96 -118 -69 30 85 42 -41 -80 -56 21 107 131 53 -54 -96 -62 4 63 57 -26 -110 -106 -24 67 114 92 2 -75 -61 19 81 77 12 -82 -138 -88 18 85 74 16 -53 -72 -8 91 123 60 -32 -99 -106 -36 57 72 3 -70 -91 -48 46 126 117 20 -66 -78 -31 39 78 38 -65 -126 -93 -7 77 111 63 -34 -79 -26 54 95 74 -7 -106 -132 -57 41 75 48 -18 -77 -65 31 115 116 41 -43 -101 -83 5 75 50 -33 -92 -95 -31 73 133 89 -10 -67 -59 -2 71 83 5 -98 -129 -77 11 87 95 22 -61 -66 6 79 107 64 -36 -121 -110 -23 51 65 21 -54 -95 -42 66 127 102 24 -61 -99 -48 45 76 21 -59 -109 -96 -7 99 121 52 -31 -65 -39 33 96 75 -27 -113 -117 -56 30 92 69 -20 -77 -45 33 103 113 45 -64 -121 -76 7 61 53 -9 -89 -99 -12 90 122 84 0 -78 -82 -3 73 66 -4 -81 -121 -82 27 109 95 18 -46 -64 -15 72 111 50 -57 -116 -104 -35 55 90 29 -59 -78 -25 55 117 110 16 -87 -104 -44 27 62 38 -49 -114 -84 20 99 116 67 -25 -86 -50 39 83 52 -26 -104 -128 -52 56 103 62 -6 -61 -57 24 106 108 19 -74 -117 -92 -4 76 68 -14 -79 -72 -10 79 135 89 -21 -92 -79 -15 47 70 8 -93 -122 -57 40 103 107 37 -55 -78 -9 67 85 40 -48 -129 -117 -17 73 84 39 -31 -76 -36 65 122 87 -2 -83 -116 -66 31 79 32 -48 -89 -69 15 112 132 52 -44 -81 -58 10 73 58 -33 -114 -109 -35 55 112 91 -4 -72 -51 24 82 87 22 -81 -136 -86 12 72 69 13 -63 -77 0 95 118 69 -21 -98 -106 -26 60 62 1 -67 -100 -58 50 128 108 21 -53 -76 -37 46 88 31 -67 -119 -96 -18 77 114 53 -39 -69 -24 45 100 87 -11 -112 -121 -54 26 75 57 -25 -90 -58 39 107 115 55 -47 -111 -76 17 63 44 -21 -92 -108 -29 83 125 80 2 -64 -71 2 82 79 -3 -85 -123 -87 12 99 92 9 -53 -58 -7 76 120 63 -49 -115 -101 -34 47 79 24 -65 -90 -28 57 118 111 27 -78 -100 -37 37 65 35 -50 -121 -92 9 98 109 61 -24 -79 -45 44 93 57 -24 -103 -129 -61 50 97 59 -15 -61 -55 21 111 112 26 -68 -112 -87 -5 73 63 -20 -84 -77 -13 77 136 93 -18 -87 -73 -14 51 70 8 -92 -122 -60 34 102 107 36 -57 -73 -5 69 89 47 -47 -128 -115 -20 66 81 38 -32 -79 -39 68 126 90 4 -81 -117 -63 33 77 29 -46 -91 -73 13 112 130 52 -42 -79 -58 15 78 59 -36 -112 -107 -41 53 116 88 -9 -70 -48 20 81 94 24 -87 -133 -81 6 70 76 14 -69 -78 5 88 118 75 -18 -106 -103 -20 56 58 7 -66 -105 -57 55 127 101 29 -51 -85 -37 52 85 25 -63 -116 -103 -19 85 112 46 -35 -63 -32 42 106 85 -21 -108 -115 -60 25 86 59 -32 -82 -48 31 102 119 53 -58 -112 -72 8 59 54 -17 -98 -102 -16 81 119 89 3 -75 -76 5 72 66 4 -80 -131 -86 28 100 85 23 -46 -66 -12 82 112 48 -47 -110 -112 -37 58 82 17 -56 -75 -35 53 129 110 9 -81 -96 -49 27 74 36 -59 -113 -74 11 93 125 68 -38 -82 -38 33 76 62 -22 -117 -125 -42 49 93 73 1 -72 -58 33 101 95 26 -66 -130 -94 8 72 57 -4 -66 -80 -11 93 134 73 -18 -85 -94 -26 60 68 -5 -80 -104 -61 34 124 113 21 -53 -68 -22 50 91 39 -68 -127 -99 -19 66 102 51 -41 -73 -20 54 105 91 0 -105 -124 -52 29 67 48 -29 -92 -65 35 110 117 57 -39 -107 -73 18 68 44 -25 -96 -111 -34 80 123 79 2 -62 -68 2 85 81 -2 -85 -122 -90 10 97 89 10 -52 -57 -8 75 122 63 -50 -112 -102 -34 50 82 20 -67 -87 -30 54 121 117 23 -79 -95 -39 31 67 35 -54 -121 -88 13 93 114 66 -27 -86 -42 45 85 58 -21 -108 -131 -55 51 94 63 -5 -66 -58 28 110 102 24 -64 -118 -96 2 74 60 -16 -73 -76 -15 88 138 82 -21 -85 -82 -24 55 74 1 -89 -111 -59 31 113 116 27 -60 -68 -15 54 87 44 -60 -132 -102 -13 65 96 53 -39 -79 -23 62 108 89 4 -99 -125 -54 34 69 42 -28 -90 -71 31 114 114 53 -37 -98 -77 17 73 45 -28 -94 -107 -37 76 127 79 -3 -62 -63 1 82 85 3 -90 -122 -84 5 95 90 10 -57 -58 -4 75 120 69 -47 -117 -98 -32 48 78 23 -67 -91 -30 56 117 112 24 -81 -99 -35 34 64 35 -50 -121 -90 12 94 113 64 -24 -83 -46 42 83 54 -21 -107 -132 -56 54 96 61 -5 -64 -57 25 106 102 21 -66 -119 -93 1 76 59 -15 -70 -72 -12 87 137 82 -25 -86 -83 -27 53 72 -1 -86 -108 -55 35 116 117 29 -60 -69 -18 50 85 44 -62 -131 -102 -16 66 99 55 -38 -77 -23 59 103 84 0 -101 -127 -55 35 70 47 -25 -89 -68 34 114 115 51 -40 -105 -78 14 70 44 -26 -92 -106 -30 79 126 81 1 -63 -70 -1 80 80 -2 -86 -122 -85 11 99 95 12 -52 -57 -8 75 117 59 -53 -116 -101 -34 51 84 25 -63 -80 -27 54 121 112 16 -85 -100 -43 28 64 37 -52 -115 -80 18 98 119 67 -30 -87 -45 35 75 54 -20 -111 -129 -44 58 100 71 1 -63 -59 30 102 91 18 -71 -127 -96 7 79 63 -2 -59 -75 -11 94 132 70 -24 -90 -96 -30 57 71 -3 -79 -97 -55 41 126 116 20 -59 -75 -31 41 85 36 -68 -122 -94 -14 75 114 56 -37 -71 -26 45 97 81 -13 -113 -125 -52 28 80 62 -21 -84 -53 36 105 111 50 -58 -119 -79 9 61 51 -13 -87 -101 -13 89 123 81 3 -79 -83 -4 70 66 -1 -81 -123 -79 31 110 95 25 -43 -67 -18 74 106 38 -57 -114 -110 -34 67 94 28 -45 -68 -32 52 125 100 -3 -90 -106 -59 22 77 41 -50 -96 -62 19 102 129 60 -45 -90 -56 13 66 58 -25 -114 -111 -29 61 112 92 1 -75 -57 21 77 80 19 -86 -138 -84 18 78 78 22 -58 -75 1 92 112 61 -26 -112 -113 -25 58 64 14 -54 -91 -49 64 130 102 20 -62 -98 -50 42 76 23 -57 -106 -92 -4 102 124 53 -29 -68 -49 28 93 65 -34 -110 -116 -58 41 105 71 -19 -67 -43 23 96 113 30 -81 -120 -81 -4 66 71 -5 -82 -75 -1 82 124 90 -18 -101 -88 -14 47 65 12 -80 -117 -52 50 110 108 37 -58 -86 -18 54 78 33 -53 -127 -110 -8 80 96 51 -24 -75 -35 58 106 72 -13 -96 -128 -64 41 84 43 -22 -73 -63 25 119 118 37 -54 -102 -86 1 74 53 -29 -87 -90 -27 79 135 86 -11 -71 -68 -13 66 77 -1 -94 -119 -71 19 104 107 23 -56 -61 -8 61 101 54 -59 -129 -105 -22 54 92 42 -50 -79 -21 59 113 100 8 -97 -115 -51 27 64 43 -39 -104 -70 29 106 117 63 -36 -100 -64 24 66 46 -22 -104 -119 -35 73 115 81 5 -65 -67 14 88 78 3 -79 -130 -93 14 93 78 12 -48 -66 -9 89 121 55 -42 -105 -110 -37 59 79 12 -59 -80 -39 52 131 110 9 -70 -92 -52 31 79 33 -63 -109 -78 2 96 130 61 -37 -75 -42 22 79 67 -29 -117 -116 -43 43 104 80 -10 -73 -45 28 87 101 31 -83 -133 -80 6 64 72 8 -74 -77 6 89 118 80 -15 -106 -102 -16 51 59 11 -68 -110 -52 58 120 103 32 -57 -92 -35 55 75 26 -53 -118 -106 -5 92 107 50 -23 -69 -44 47 102 67 -23 -100 -125 -66 41 96 54 -21 -66 -54 23 112 118 30 -67 -110 -87 -5 72 61 -21 -83 -79 -14 81 136 88 -18 -84 -77 -20 56 74 2 -92 -112 -57 31 110 115 28 -60 -70 -12 51 87 46 -61 -129 -101 -16 66 99 52 -39 -74 -24 58 102 88 -1 -104 -124 -53 30 71 51 -25 -92 -62 38 108 115 56 -47 -111 -76 14 63 44 -16 -91 -105 -20 87 122 84 4 -74 -80 3 73 65 2 -79 -125 -82 30 106 90 24 -43 -69 -17 77 105 40 -51 -114 -114 -34 69 86 26 -41 -69 -37 58 129 97 -4 -85 -109 -64 28 78 35 -50 -90 -65 14 108 132 54 -45 -87 -59 7 73 61 -35 -110 -104 -33 58 122 91 -8 -70 -52 12 73 86 13 -93 -131 -76 11 81 94 19 -63 -65 8 77 108 68 -39 -123 -107 -23 48 73 29 -57 -94 -30 66 118 105 24 -79 -108 -43 37 62 33 -44 -110 -85 20 104 114 63 -26 -89 -55 35 79 47 -25 -103 -125 -48 64 108 73 4 -63 -61 20 98 87 11 -75 -127 -95 9 86 70 4 -53 -68 -10 92 126 62 -31 -99 -104 -34 57 73 5 -66 -89 -47 50 132 114 16 -64 -84 -45 35 81 28 -64 -111 -85 -5 93 125 56 -36 -69 -39 28 89 71 -31 -116 -115 -50 40 102 78 -16 -71 -43 25 92 108 31 -83 -125 -79 -1 65 74 1 -79 -74 4 83 123 86 -21 -106 -91 -15 44 62 14 -77 -111 -47 54 114 109 35 -62 -88 -24 49 70 34 -54 -126 -103 1 86 103 60 -25 -79 -37 52 93 61 -14 -104 -131 -57 46 87 57 -10 -70 -61 31 112 104 32 -58 -119 -95 7 74 52 -12 -73 -87 -15 93 132 76 -12 -81 -90 -22 63 67 -6 -77 -107 -67 38 124 107 23 -49 -72 -30 55 91 30 -65 -116 -102 -22 80 112 43 -35 -61 -33 43 109 84 -20 -106 -114 -64 28 89 58 -32 -76 -48 23 104 125 44 -67 -108 -75 -4 63 64 -21 -95 -84 -8 75 126 94 -11 -87 -73 -7 54 71 6 -92 -125 -59 32 102 110 34 -59 -73 -8 57 87 46 -55 -133 -105 -13 64 94 53 -37 -80 -24 59 103 84 1 -102 -128 -56 33 72 48 -25 -87 -64 35 112 113 52 -46 -112 -79 14 64 46 -19 -89 -104 -20 86 125 81 3 -74 -80 -1 71 66 0 -81 -125 -80 32 109 93 26 -42 -73 -17 74 100 36 -52 -117 -116 -28 74 92 31 -36 -69 -36 59 125 87 -7 -87 -116 -68 30 82 36 -40 -80 -65 17 114 127 47 -46 -91 -74 3 73 53 -33 -96 -96 -31 71 132 88 -10 -68 -61 -6 69 83 0 -97 -119 -75 14 100 104 18 -57 -59 -7 64 106 55 -58 -124 -103 -29 54 91 38 -54 -75 -22 54 116 104 4 -96 -112 -51 23 72 46 -44 -98 -61 27 101 125 63 -48 -98 -59 12 63 54 -23 -110 -107 -23 68 116 95 1 -77 -62 11 69 74 13 -88 -134 -76 23 85 92 28 -56 -71 1 80 99 54 -40 -126 -114 -23 58 74 35 -41 -85 -33 68 118 93 13 -83 -120 -52 37 66 32 -36 -98 -79 27 113 118 57 -33 -93 -68 22 73 44 -27 -99 -116 -35 77 118 78 0 -65 -68 8 85 79 0 -79 -126 -90 18 99 83 17 -46 -66 -9 85 116 50 -46 -111 -113 -34 63 80 20 -46 -77 -40 58 132 100 5 -77 -105 -61 32 78 32 -53 -92 -72 11 111 132 52 -39 -82 -64 11 79 57 -38 -103 -105 -40 60 125 84 -8 -61 -54 5 79 91 4 -93 -124 -81 5 93 95 10 -58 -59 -4 73 116 63 -51 -117 -100 -36 51 86 26 -60 -79 -28 54 121 111 10 -89 -100 -49 22 72 41 -52 -105 -68 18 100 126 64 -43 -88 -51 14 68 59 -26 -113 -109 -31 58 113 89 -2 -73 -53 15 76 86 17 -91 -134 -76 15 79 91 21 -64 -69 3 79 107 67 -39 -124 -107 -22 49 73 32 -52 -91 -29 66 114 103 19 -83 -112 -45 33 63 35 -42 -108 -77 24 104 116 65 -30 -97 -58 28 68 47 -23 -106 -120 -34 68 110 81 6 -69 -64 19 83 75 10 -79 -135 -88 22 86 79 21 -52 -73 -3 88 109 54 -35 -115 -115 -26 61 72 23 -45 -85 -40 68 125 94 14 -73 -112 -55 39 70 26 -44 -97 -83 18 115 118 55 -29 -87 -66 22 82 46 -31 -99 -113 -44 71 119 75 1 -60 -64 9 91 81 1 -81 -126 -90 15 98 81 10 -49 -65 -12 83 117 52 -47 -109 -113 -34 63 82 17 -51 -76 -38 58 129 100 1 -77 -104 -61 33 77 29 -50 -92 -74 9 112 132 49 -41 -81 -63 14 78 54 -38 -103 -105 -42 64 128 83 -9 -61 -56 3 80 89 1 -92 -121 -84 8 96 96 12 -56 -58 -8 74 117 58 -54 -116 -103 -35 55 88 24 -55 -73 -28 52 126 108 1 -89 -101 -57 22 76 40 -53 -97 -62 17 103 133 58 -46 -88 -58 8 71 60 -32 -110 -101 -32 62 123 90 -9 -71 -55 4 69 85 9 -97 -126 -74 12 92 98 21 -62 -61 0 69 106 61 -53 -123 -103 -27 53 88 36 -54 -80 -24 56 113 103 6 -96 -111 -51 23 72 47 -42 -101 -63 26 102 125 62 -48 -99 -58 10 61 57 -22 -110 -103 -21 68 120 94 -1 -78 -61 7 64 75 12 -91 -130 -72 24 88 99 31 -59 -68 0 70 94 55 -50 -130 -106 -18 56 85 44 -44 -82 -23 60 110 94 8 -99 -119 -49 30 67 44 -34 -96 -63 33 104 118 62 -47 -110 -64 13 58 52 -17 -100 -107 -17 77 118 92 2 -82 -73 7 65 65 10 -86 -133 -72 32 99 96 34 -54 -77 -4 69 89 46 -47 -130 -112 -13 65 84 44 -34 -81 -28 66 109 86 2 -99 -127 -55 37 71 46 -23 -88 -62 36 112 112 53 -49 -113 -77 14 63 47 -15 -90 -104 -15 88 121 85 0 -83 -83 -2 66 62 4 -80 -126 -71 42 106 97 35 -51 -79 -13 70 85 35 -48 -128 -114 -12 77 92 49 -28 -76 -35 61 106 76 -6 -100 -128 -61 41 76 47 -19 -77 -64 33 113 107 41 -51 -118 -85 10 69 48 -11 -78 -94 -13 93 125 81 -3 -84 -93 -11 64 59 2 -73 -118 -67 47 117 99 32 -49 -84 -26 63 81 30 -52 -121 -110 -10 85 100 52 -24 -74 -40 55 102 65 -15 -100 -131 -61 47 87 53 -12 -69 -61 31 112 103 32 -61 -121 -89 9 71 53 -7 -69 -86 -9 95 125 75 -13 -89 -98 -19 61 60 2 -69 -107 -60 52 124 103 28 -51 -90 -35 53 75 23 -55 -116 -105 -3 98 110 52 -23 -73 -48 46 98 59 -23 -100 -128 -59 54 99 61 -6 -65 -60 25 107 97 21 -68 -124 -96 9 76 61 1 -59 -79 -8 96 124 67 -23 -97 -106 -26 59 64 5 -61 -97 -51 60 129 103 21 -59 -97 -45 47 72 24 -52 -108 -95 6 105 115 54 -25 -77 -54 37 91 50 -28 -103 -124 -52 60 107 69 -1 -59 -61 19 98 88 12 -76 -127 -95 13 86 72 10 -55 -75 -5 91 120 59 -31 -108 -113 -28 60 69 16 -52 -87 -44 63 129 96 15 -71 -109 -54 40 72 25 -45 -98 -86 14 112 116 54 -29 -88 -64 27 78 44 -29 -97 -116 -42 72 117 76 2 -61 -67 12 86 77 6 -78 -129 -88 23 96 84 20 -47 -71 -9 85 107 45 -40 -115 -118 -27 66 78 24 -39 -78 -39 66 123 87 6 -81 -119 -58 37 75 30 -33 -89 -74 25 115 118 52 -38 -100 -75 16 69 44 -23 -93 -107 -28 84 122 82 3 -72 -79 3 75 66 2 -80 -125 -81 34 106 92 32 -45 -77 -13 77 94 37 -49 -122 -115 -18 73 89 42 -30 -77 -35 64 111 77 -5 -94 -130 -61 40 77 45 -21 -81 -65 35 114 110 45 -50 -114 -82 13 66 48 -11 -82 -97 -13 91 124 82 -4 -86 -90 -6 63 59 4 -76 -119 -65 49 114 100 35 -50 -84 -22 60 77 31 -51 -125 -108 -5 83 101 56 -26 -77 -37 55 96 67 -12 -107 -132 -53 45 85 61 -8 -74 -58 35 102 101 36 -64 -129 -86 9 65 59 2 -73 -84 0 92 117 77 -15 -102 -100 -18 52 60 13 -66 -110 -45 57 117 107 33 -66 -97 -33 44 67 32 -51 -122 -93 12 92 112 66 -28 -85 -43 37 79 59 -19 -112 -127 -41 53 98 79 -1 -74 -55 29 86 88 25 -80 -135 -82 10 71 80 17 -65 -73 6 85 110 73 -33 -119 -104 -21 49 72 30 -60 -93 -31 62 116 108 22 -83 -106 -42 29 62 40 -47 -111 -71 22 98 123 67 -42 -94 -52 18 64 55 -23 -113 -109 -26 61 116 94 -3 -77 -58 11 68 81 11 -94 -131 -71 19 91 101 25 -60 -65 -1 66 100 57 -55 -128 -104 -23 56 91 43 -50 -77 -23 53 109 99 -3 -101 -113 -54 24 77 51 -41 -91 -52 25 102 127 53 -61 -103 -69 0 66 62 -24 -99 -88 -14 71 131 94 -14 -82 -72 -13 55 75 5 -92 -114 -58 29 112 113 24 -56 -66 -22 50 92 39 -64 -122 -96 -20 74 114 47 -39 -64 -32 39 105 82 -23 -110 -114 -63 33 97 59 -25 -68 -47 20 104 116 29 -74 -112 -88 -7 76 68 -15 -72 -71 -10 84 135 76 -26 -90 -93 -31 56 74 2 -76 -92 -52 47 129 110 18 -60 -85 -45 43 82 24 -60 -106 -91 -2 101 122 51 -30 -71 -54 30 95 57 -34 -101 -117 -54 60 111 70 -6 -59 -59 14 97 90 9 -76 -123 -94 11 89 76 10 -52 -70 -8 90 116 55 -35 -107 -113 -29 61 74 16 -48 -84 -43 64 128 94 10 -75 -113 -59 38 70 26 -39 -97 -79 21 114 119 53 -32 -98 -71 19 68 45 -23 -96 -113 -28 80 119 82 5 -74 -74 7 73 67 7 -80 -131 -76 34 99 94 32 -52 -79 -8 71 90 42 -47 -128 -112 -15 69 89 49 -32 -79 -30 62 103 81 -1 -104 -128 -52 36 77 55 -21 -86 -56 35 105 115 49 -64 -119 -76 9 59 58 -8 -90 -87 -2 82 124 90 -13 -96 -85 -13 49 65 12 -82 -113 -48 45 111 114 31 -67 -80 -25 40 76 39 -63 -125 -89 -4 82 117 61 -37 -75 -35 34 85 73 -24 -116 -117 -49 40 104 79 -14 -72 -45 20 88 106 24 -87 -124 -81 -2 79 83 1 -66 -64 -4 79 126 71 -41 -109 -98 -37 51 83 16 -63 -79 -37 50 128 110 8 -77 -96 -56 29 80 33 -54 -97 -72 9 109 127 50 -39 -83 -66 12 81 51 -36 -97 -105 -40 71 127 80 -7 -64 -67 -1 79 78 -1 -83 -119 -85 21 106 92 21 -45 -69 -17 76 103 39 -51 -116 -115 -26 76 89 36 -30 -72 -37 60 117 80 -7 -91 -126 -63 40 79 43 -21 -77 -67 32 113 109 42 -52 -117 -86 11 67 49 -9 -81 -95 -10 92 122 82 -4 -92 -92 -9 56 60 11 -74 -116 -55 53 112 106 36 -62 -89 -24 50 71 35 -51 -126 -97 4 86 109 64 -30 -81 -35 39 81 66 -17 -115 -126 -41 47 96 80 -7 -74 -49 27 85 96 24 -86 -132 -80 4 74 83 12 -70 -66 4 78 117 71 -42 -117 -97 -28 46 80 23 -66 -85 -30 52 121 112 8 -86 -99 -53 26 77 40 -54 -97 -67 13 104 131 52 -46 -88 -65 7 77 58 -33 -100 -99 -34 70 131 85 -10 -66 -66 -7 73 80 -2 -88 -114 -79 25 112 99 19 -47 -66 -23 68 101 36 -57 -116 -111 -23 80 99 37 -30 -68 -37 55 114 74 -17 -94 -125 -64 41 86 47 -18 -72 -61 28 114 106 34 -58 -119 -91 9 70 54 -6 -73 -87 -7 93 124 79 -11 -97 -98 -17 56 60 11 -67 -111 -50 60 116 106 35 -66 -97 -31 43 66 33 -51 -121 -89 11 92 114 66 -32 -86 -43 31 74 61 -22 -117 -119 -39 52 105 87 -6 -72 -52 20 76 89 19 -91 -131 -79 9 83 93 15 -62 -61 0 71 112 63 -51 -122 -101 -29 52 88 30 -53 -74 -28 52 122 103 -2 -92 -107 -61 24 81 43 -45 -84 -58 17 110 130 44 -54 -95 -77 -1 72 56 -28 -89 -89 -26 81 134 79 -12 -72 -81 -18 66 69 -5 -78 -110 -71 40 120 101 26 -48 -78 -32 59 83 24 -55 -117 -108 -10 91 104 51 -22 -76 -43 50 98 62 -18 -103 -128 -54 53 92 65 -1 -71 -58 30 99 93 27 -71 -134 -88 11 71 69 12 -68 -78 3 88 112 72 -29 -117 -103 -19 47 69 27 -60 -95 -31 59 115 109 22 -84 -103 -43 29 68 41 -51 -108 -68 19 98 129 62 -49 -93 -54 12 67 60 -30 -107 -98 -27 64 125 91 -9 -72 -63 -5 67 81 1 -95 -118 -73 19 109 105 18 -53 -62 -20 61 102 38 -61 -117 -106 -27 79 102 39 -36 -65 -38 50 116 78 -17 -97 -122 -66 42 91 49 -19 -67 -60 26 112 108 27 -60 -119 -93 7 74 55 -5 -68 -84 -7 94 123 70 -15 -100 -103 -19 55 60 13 -65 -103 -47 62 117 104 29 -69 -101 -38 42 64 31 -47 -117 -85 19 97 118 68 -35 -90 -47 25 69 58 -24 -113 -114 -32 59 112 92 -6 -76 -54 11 71 84 13 -96 -128 -74 14 92 102 17 -59 -60 -7 65 106 54 -58 -120 -101 -30 62 100 35 -45 -65 -28 49 118 91 -13 -95 -112 -67 31 88 46 -32 -74 -57 20 115 120 34 -57 -106 -91 3 77 55 -17 -74 -86 -16 90 130 75 -12 -88 -96 -20 63 62 3 -68 -109 -57 56 120 102 30 -57 -97 -35 50 68 29 -48 -118 -96 10 97 110 64 -28 -85 -45 37 76 57 -20 -113 -122 -36 57 103 86 0 -75 -56 21 76 86 20 -91 -132 -77 10 84 94 19 -65 -63 0 72 107 61 -54 -120 -100 -29 55 95 34 -53 -74 -28 49 118 101 -8 -96 -108 -64 26 86 46 -41 -80 -59 20 113 123 41 -56 -100 -82 3 75 53 -22 -80 -88 -22 89 133 76 -10 -80 -91 -18 64 62 -1 -72 -109 -63 50 123 102 30 -53 -91 -32 53 75 27 -49 -119 -101 5 93 109 62 -25 -86 -43 40 80 59 -17 -112 -125 -40 56 98 82 -2 -76 -53 24 83 88 21 -89 -131 -78 9 78 90 17 -64 -63 0 71 111 64 -52 -121 -101 -31 53 89 33 -55 -73 -27 48 120 102 -6 -93 -108 -63 27 84 42 -41 -80 -60 21 113 124 40 -54 -100 -82 3 77 50 -24 -82 -89 -21 87 130 76 -9 -81 -90 -16 66 61 1 -71 -112 -64 51 119 101 31 -54 -91 -31 53 72 30 -51 -122 -100 4 90 109 62 -26 -86 -42 39 79 62 -19 -114 -122 -38 50 102 83 -4 -74 -50 22 81 93 21 -89 -131 -77 7 81 92 11 -63 -62 -4 72 113 64 -50 -117 -101 -33 56 91 29 -50 -72 -32 50 122 99 -6 -90 -109 -63 30 87 39 -39 -80 -61 19 115 122 40 -49 -103 -87 7 73 49 -19 -78 -93 -19 92 127 79 -6 -85 -95 -12 62 60 4 -70 -114 -58 54 114 103 35 -60 -93 -28 49 70 35 -51 -125 -93 7 86 112 65 -35 -85 -38 34 77 67 -22 -116 -116 -40 50 106 87 -9 -72 -49 15 80 95 14 -91 -124 -81 7 90 94 10 -58 -58 -8 73 115 54 -55 -113 -106 -34 65 89 25 -42 -69 -37 58 124 88 -8 -86 -119 -66 36 83 38 -27 -77 -69 28 116 112 41 -51 -114 -85 11 67 51 -8 -81 -93 -10 90 119 80 -9 -97 -91 -12 52 61 12 -74 -114 -47 53 113 113 32 -68 -87 -30 37 71 39 -61 -120 -81 6 88 124 64 -39 -77 -41 21 78 65 -33 -112 -109 -44 52 120 83 -11 -63 -56 5 82 90 2 -87 -120 -87 15 101 92 14 -47 -67 -16 77 108 41 -49 -116 -115 -24 74 88 35 -31 -76 -37 62 113 77 -2 -93 -127 -59 42 77 52 -16 -80 -61 35 106 109 45 -63 -124 -79 6 62 64 -1 -83 -82 1 82 122 86 -22 -102 -89 -23 45 72 15 -74 -98 -38 45 121 117 15 -73 -88 -46 30 78 34 -62 -102 -76 4 104 128 49 -37 -80 -61 16 82 54 -33 -98 -109 -43 73 123 78 -2 -63 -73 4 80 72 2 -80 -128 -82 34 102 90 29 -51 -75 -10 71 87 41 -48 -128 -111 -11 69 95 53 -33 -79 -26 53 96 81 -9 -112 -123 -50 30 88 72 -19 -76 -46 27 95 112 32 -80 -120 -84 -4 76 75 -6 -71 -65 -8 82 131 70 -36 -102 -99 -34 58 77 11 -57 -83 -43 56 130 100 9 -70 -109 -56 40 73 29 -40 -95 -79 20 113 115 54 -36 -102 -70 20 67 48 -17 -96 -107 -17 81 117 91 0 -86 -74 0 57 66 11 -87 -123 -59 36 103 112 29 -65 -73 -19 47 84 41 -66 -121 -92 -13 81 118 54 -36 -67 -38 32 98 72 -33 -106 -117 -59 48 110 66 -12 -58 -57 17 99 93 11 -74 -124 -92 13 86 73 14 -54 -73 -6 89 109 55 -35 -119 -114 -23 60 74 35 -42 -86 -31 65 111 95 10 -97 -118 -49 28 70 52 -32 -93 -55 30 100 121 49 -64 -108 -70 -2 64 64 -22 -89 -79 -14 78 137 84 -23 -85 -84 -27 57 74 -1 -76 -100 -55 46 128 105 20 -56 -89 -47 47 78 23 -55 -109 -93 7 103 112 57 -25 -86 -57 34 77 50 -21 -106 -121 -34 68 107 84 2 -75 -62 16 72 77 18 -90 -132 -71 22 91 102 25 -62 -66 -7 60 99 51 -61 -123 -99 -26 67 106 42 -42 -64 -32 45 112 81 -19 -101 -116 -65 39 96 53 -22 -66 -58 22 111 107 24 -64 -121 -95 8 76 61 3 -62 -82 -4 93 117 71 -22 -109 -107 -20 52 66 23 -59 -98 -36 62 115 105 20 -88 -106 -43 26 70 44 -49 -104 -64 18 101 130 56 -52 -92 -62 4 71 61 -29 -97 -90 -27 72 134 83 -13 -73 -77 -14 69 72 -4 -79 -109 -69 41 121 100 24 -48 -84 -29 59 80 28 -52 -117 -103 1 89 107 60 -26 -82 -39 43 81 61 -17 -113 -124 -40 51 100 84 -6 -76 -50 20 80 91 19 -91 -127 -77 8 87 94 11 -60 -59 -5 70 112 51 -57 -115 -105 -34 66 93 30 -42 -69 -37 55 120 84 -9 -89 -122 -63 39 82 43 -21 -77 -65 29 112 105 40 -54 -122 -85 11 63 58 0 -78 -85 -1 88 117 84 -19 -106 -93 -18 45 69 16 -73 -98 -37 50 117 115 17 -78 -90 -44 30 77 34 -57 -101 -73 6 106 129 50 -41 -83 -67 13 81 51 -31 -93 -104 -36 80 126 78 -1 -70 -79 1 72 64 2 -77 -125 -70 41 107 99 36 -54 -83 -16 59 77 40 -50 -129 -99 -4 76 107 62 -38 -77 -31 38 88 74 -24 -114 -112 -52 41 107 75 -16 -64 -50 13 93 99 10 -85 -120 -89 5 94 78 5 -53 -66 -13 86 114 48 -41 -111 -117 -22 66 78 34 -37 -81 -35 64 114 87 6 -94 -125 -50 34 73 53 -25 -88 -57 35 99 115 47 -67 -116 -74 0 64 68 -12 -88 -76 -9 79 132 82 -32 -93 -91 -30 55 75 5 -70 -91 -51 49 131 104 14 -62 -97 -50 42 75 25 -47 -101 -86 17 110 116 59 -32 -96 -64 27 69 48 -17 -102 -110 -23 72 115 91 -2 -81 -66 2 61 77 11 -90 -120 -62 28 105 112 22 -60 -69 -23 52 93 39 -64 -116 -98 -18 87 115 47 -29 -67 -46 38 101 61 -28 -98 -123 -57 57 103 67 -2 -66 -63 21 94 84 19 -78 -136 -84 20 79 82 21 -62 -72 3 76 103 64 -45 -126 -102 -23 53 90 38 -52 -76 -25 50 114 96 -9 -98 -110 -60 30 87 49 -33 -72 -55 20 111 117 28 -60 -111 -90 7 76 56 -8 -70 -85 -12 96 122 71 -15 -100 -102 -18 57 64 18 -63 -102 -41 61 116 107 26 -81 -103 -38 31 69 41 -51 -107 -68 16 99 128 57 -48 -90 -62 5 73 59 -32 -96 -94 -31 74 131 79 -8 -71 -78 -11 70 69 -4 -76 -115 -73 43 115 98 30 -51 -86 -25 58 75 33 -50 -124 -100 4 84 108 63 -33 -83 -36 35 81 68 -21 -117 -115 -41 48 111 85 -13 -68 -51 10 83 94 9 -88 -120 -82 11 99 90 12 -48 -64 -16 78 108 41 -48 -117 -115 -22 75 87 39 -30 -77 -35 62 106 77 -3 -101 -130 -50 38 79 63 -17 -82 -53 33 96 108 39 -77 -124 -77 -3 71 77 -4 -75 -66 -6 78 127 71 -39 -102 -99 -34 60 79 13 -55 -81 -43 57 129 94 10 -74 -112 -57 40 72 33 -32 -93 -75 29 108 113 55 -46 -110 -72 13 61 57 -10 -97 -95 -8 77 122 93 -17 -92 -77 -16 50 76 7 -83 -103 -50 40 123 114 17 -63 -83 -43 42 84 26 -58 -104 -92 3 104 118 52 -27 -83 -61 30 79 48 -23 -101 -120 -30 70 111 83 5 -77 -67 11 67 74 12 -90 -128 -67 25 97 107 27 -61 -66 -14 53 96 43 -66 -119 -97 -20 80 109 43 -34 -67 -41 40 102 67 -27 -99 -123 -58 52 101 63 -3 -67 -61 25 96 84 21 -74 -133 -86 18 77 81 22 -64 -72 2 75 105 66 -45 -124 -100 -27 53 92 36 -52 -72 -26 49 117 94 -9 -95 -112 -62 31 90 45 -30 -72 -62 22 113 112 31 -58 -117 -89 12 73 56 -1 -69 -87 -3 92 118 74 -19 -108 -100 -18 48 68 23 -68 -97 -32 56 118 110 16 -84 -97 -48 25 79 40 -50 -95 -66 11 108 129 47 -45 -93 -73 8 78 50 -27 -87 -99 -27 88 125 78 -5 -83 -89 -8 63 62 9 -74 -118 -55 50 111 107 32 -67 -87 -27 42 73 40 -59 -116 -81 1 88 127 57 -41 -76 -49 19 85 62 -35 -102 -108 -45 65 123 76 -6 -64 -70 5 84 74 2 -78 -127 -80 34 102 92 32 -53 -79 -10 65 83 42 -50 -129 -101 -9 72 106 56 -41 -78 -28 39 93 78 -25 -111 -114 -53 40 107 71 -16 -63 -53 15 98 98 10 -76 -120 -92 14 92 77 12 -51 -75 -7 85 105 52 -37 -120 -112 -18 61 81 42 -43 -84 -25 58 104 92 -2 -105 -115 -53 27 86 58 -30 -78 -49 21 102 119 31 -69 -110 -85 0 79 65 -9 -65 -75 -13 93 125 65 -24 -99 -107 -26 61 67 19 -53 -96 -40 66 117 101 22 -85 -110 -44 28 69 46 -43 -101 -61 22 100 126 52 -57 -98 -68 -1 72 59 -26 -87 -85 -24 82 133 77 -15 -83 -92 -22 65 64 1 -68 -109 -59 55 119 101 29 -65 -99 -36 42 68 36 -49 -116 -82 16 93 121 65 -44 -88 -49 16 70 62 -30 -107 -99 -33 64 128 84 -11 -67 -69 -9 74 75 -3 -79 -115 -76 37 115 96 27 -50 -84 -22 62 80 33 -50 -124 -102 0 86 106 63 -34 -81 -36 36 82 70 -23 -116 -111 -46 46 114 84 -13 -65 -54 8 84 91 4 -85 -118 -86 16 102 87 16 -47 -73 -15 79 97 39 -45 -122 -115 -14 72 89 50 -34 -83 -28 54 97 83 -7 -111 -121 -50 33 92 73 -24 -72 -47 20 96 108 21 -81 -117 -87 2 87 74 1 -56 -69 -11 86 117 54 -36 -110 -113 -24 64 77 31 -42 -86 -32 65 112 91 6 -98 -120 -49 31 76 56 -30 -88 -52 25 101 119 41 -69 -111 -81 -2 76 67 -14 -71 -74 -14 88 129 69 -26 -96 -104 -25 61 67 14 -56 -95 -44 63 119 98 21 -81 -111 -43 32 65 44 -43 -102 -63 24 99 124 55 -55 -98 -66 1 71 60 -23 -92 -84 -24 78 135 79 -16 -80 -88 -18 66 66 0 -69 -107 -59 54 120 101 29 -65 -98 -32 44 66 36 -49 -115 -80 16 92 121 62 -45 -88 -50 15 73 64 -30 -103 -98 -34 67 128 84 -13 -69 -74 -10 76 73 -2 -80 -117 -74 41 114 95 29 -52 -86 -21 57 77 37 -52 -126 -97 1 82 112 63 -37 -80 -37 29 84 68 -27 -111 -108 -46 53 119 80 -11 -61 -59 3 84 84 0 -80 -121 -85 26 103 86 24 -48 -77 -14 72 89 41 -46 -126 -107 -8 71 98 57 -36 -79 -29 45 93 81 -20 -111 -115 -54 38 106 72 -19 -65 -50 15 97 99 12 -78 -121 -93 13 90 75 12 -51 -74 -7 84 103 52 -39 -122 -112 -16 63 84 44 -46 -82 -25 54 104 92 -6 -106 -112 -55 30 93 61 -29 -73 -53 19 108 112 24 -70 -117 -93 6 83 61 1 -60 -80 -7 92 115 62 -27 -114 -108 -19 55 74 31 -53 -90 -30 56 111 102 5 -94 -107 -53 25 81 47 -40 -82 -56 20 110 122 36 -59 -106 -85 5 77 54 -10 -71 -87 -12 93 119 73 -16 -103 -102 -16 51 65 20 -65 -101 -35 55 115 111 16 -86 -99 -46 27 80 41 -52 -92 -67 11 107 127 46 -47 -93 -78 11 77 49 -21 -83 -101 -20 89 121 81 -6 -92 -90 -7 56 63 14 -76 -112 -45 47 112 113 24 -74 -88 -39 34 80 35 -60 -105 -80 2 104 125 49 -38 -83 -66 20 80 47 -26 -93 -111 -30 81 118 83 1 -82 -78 3 62 68 12 -83 -121 -55 39 107 113 28 -66 -75 -27 42 84 34 -64 -112 -88 -7 98 120 50 -30 -75 -57 30 84 51 -25 -99 -118 -40 72 110 80 1 -76 -67 13 70 75 14 -88 -128 -66 26 98 108 24 -63 -66 -18 54 94 40 -65 -114 -98 -18 89 111 44 -31 -70 -46 43 95 58 -21 -102 -125 -44 59 99 76 2 -73 -60 21 80 84 20 -89 -130 -72 13 88 99 18 -60 -63 -14 62 107 42 -58 -116 -104 -25 80 101 38 -29 -72 -41 50 103 66 -13 -100 -130 -51 50 88 72 -6 -78 -53 29 85 94 28 -85 -125 -76 5 83 90 8 -62 -61 -12 74 116 52 -50 -111 -110 -29 71 89 32 -38 -75 -41 61 111 76 -2 -98 -126 -51 41 80 62 -18 -84 -52 30 93 109 33 -79 -119 -81 -1 78 80 -4 -66 -66 -10 80 122 57 -39 -106 -112 -29 65 78 26 -42 -83 -38 65 114 87 8 -95 -121 -49 35 75 58 -28 -89 -53 26 100 119 39 -71 -109 -78 -4 78 70 -13 -70 -72 -15 88 128 63 -28 -98 -108 -24 62 67 20 -51 -93 -39 64 114 96 17 -89 -112 -48 29 71 50 -42 -93 -57 21 102 127 44 -61 -101 -78 0 77 61 -18 -76 -85 -17 90 126 72 -15 -95 -101 -17 57 64 17 -65 -103 -39 60 114 107 21 -83 -100 -41 28 77 42 -50 -99 -66 14 103 127 45 -51 -90 -77 8 76 51 -22 -82 -97 -20 91 125 80 -9 -91 -92 -9 55 65 15 -75 -110 -42 49 114 114 22 -74 -88 -39 31 81 35 -57 -100 -76 8 107 123 45 -38 -88 -72 18 77 48 -22 -91 -107 -22 83 118 85 -3 -89 -80 -4 55 69 13 -85 -114 -49 40 112 114 19 -66 -80 -38 38 86 32 -56 -104 -89 2 106 117 52 -29 -86 -63 28 77 48 -19 -100 -112 -26 72 114 90 -4 -85 -66 0 57 77 10 -90 -113 -60 30 114 108 19 -57 -75 -35 52 88 26 -56 -109 -99 1 97 111 55 -27 -87 -52 35 75 57 -18 -109 -116 -28 61 112 90 -9 -76 -59 -2 67 84 3 -90 -112 -72 26 114 101 20 -48 -75 -29 64 85 30 -49 -118 -104 0 87 104 61 -32 -84 -40 38 81 67 -21 -113 -111 -38 51 114 84 -14 -68 -57 1 79 87 1 -82 -117 -81 25 107 92 24 -50 -78 -18 69 85 38 -48 -127 -104 -6 75 102 57 -38 -79 -33 37 87 74 -28 -109 -111 -50 49 113 72 -12 -61 -61 8 92 84 5 -77 -127 -86 26 94 86 26 -55 -79 -6 68 91 49 -52 -128 -99 -13 66 106 48 -43 -70 -32 35 101 77 -27 -103 -117 -58 50 108 65 -7 -66 -63 21 95 85 19 -74 -133 -83 21 83 87 24 -62 -70 -3 66 100 55 -57 -121 -99 -24 69 104 39 -38 -65 -38 47 110 72 -19 -96 -125 -59 52 93 63 -5 -74 -61 29 93 92 26 -80 -132 -78 13 81 91 14 -65 -63 -5 70 113 53 -56 -111 -104 -29 71 94 31 -36 -73 -40 57 109 73 -6 -98 -126 -50 42 81 66 -13 -81 -52 28 89 103 27 -83 -121 -79 0 85 82 4 -61 -65 -15 79 117 51 -41 -109 -114 -26 70 81 35 -38 -82 -35 62 106 84 0 -104 -121 -48 33 84 66 -24 -78 -50 19 96 113 26 -76 -114 -88 5 88 71 0 -58 -75 -10 91 112 57 -33 -116 -112 -17 59 77 40 -48 -85 -25 54 106 94 -2 -101 -109 -57 28 93 55 -31 -72 -57 18 108 109 25 -63 -117 -90 13 76 63 7 -65 -84 -2 86 110 71 -35 -120 -100 -21 51 85 32 -56 -77 -29 49 119 96 -7 -90 -111 -63 37 87 42 -26 -74 -65 27 109 102 38 -58 -123 -83 12 67 68 6 -78 -74 1 78 120 74 -39 -108 -94 -32 58 85 19 -55 -75 -42 54 122 91 0 -84 -118 -59 42 74 46 -22 -90 -62 32 100 111 48 -67 -118 -76 0 71 72 -7 -78 -67 -10 79 129 68 -37 -99 -105 -30 65 75 17 -50 -89 -44 64 118 91 12 -89 -116 -48 33 73 53 -35 -92 -52 24 99 123 39 -67 -107 -81 -3 80 63 -15 -68 -78 -16 89 123 67 -22 -103 -107 -17 58 68 27 -54 -95 -32 57 114 104 9 -93 -105 -52 24 83 47 -41 -83 -59 16 111 121 35 -55 -108 -87 10 74 55 -3 -74 -89 -7 89 116 78 -21 -112 -95 -22 49 77 24 -68 -87 -35 49 122 105 2 -82 -105 -61 37 84 37 -33 -82 -73 25 111 111 44 -52 -117 -77 12 64 63 -5 -86 -81 -2 78 123 79 -32 -100 -91 -31 56 81 10 -62 -83 -46 56 124 92 10 -77 -116 -53 40 71 41 -31 -95 -66 29 103 115 52 -64 -109 -70 1 69 70 -16 -81 -75 -15 81 130 70 -25 -93 -102 -25 63 70 13 -55 -97 -43 62 116 98 18 -87 -109 -43 29 74 49 -43 -94 -57 18 104 124 39 -59 -100 -81 3 78 55 -15 -73 -87 -14 90 119 73 -17 -103 -101 -14 52 70 24 -66 -96 -33 51 117 109 7 -84 -98 -54 31 84 39 -43 -84 -69 19 113 113 41 -47 -109 -79 13 69 56 -3 -85 -87 -3 79 119 85 -27 -103 -88 -23 51 79 12 -66 -85 -45 51 126 97 8 -73 -109 -57 41 74 36 -30 -94 -71 29 106 112 52 -58 -113 -68 6 66 67 -12 -86 -76 -13 79 131 75 -29 -92 -98 -26 64 71 12 -56 -94 -46 62 119 95 18 -83 -113 -43 32 72 50 -40 -95 -59 20 101 123 43 -61 -102 -80 4 78 59 -17 -74 -84 -16 90 121 70 -17 -102 -103 -15 54 66 25 -62 -95 -31 53 115 108 10 -88 -99 -54 28 84 39 -42 -83 -65 17 112 113 40 -49 -110 -82 16 68 56 -2 -81 -88 -1 81 117 83 -28 -106 -88 -29 50 78 16 -66 -83 -42 50 126 97 4 -75 -111 -57 40 73 38 -28 -92 -69 30 104 112 52 -61 -113 -72 6 67 70 -14 -84 -74 -11 79 130 71 -29 -95 -100 -28 63 70 15 -50 -92 -42 61 116 94 16 -87 -112 -47 30 73 51 -38 -93 -56 18 104 121 38 -65 -101 -82 4 80 59 -10 -68 -85 -11 91 117 70 -21 -110 -102 -17 52 73 29 -63 -90 -31 50 116 105 2 -91 -104 -60 29 88 40 -35 -78 -67 22 113 108 38 -54 -119 -82 14 67 64 3 -80 -79 -1 79 120 79 -37 -108 -93 -31 57 85 17 -56 -79 -41 56 124 89 5 -83 -118 -57 42 72 48 -22 -92 -60 32 98 113 44 -73 -116 -75 -1 74 75 -9 -71 -71 -14 84 124 60 -32 -101 -109 -24 64 73 27 -47 -91 -36 60 108 95 6 -98 -112 -50 28 83 55 -33 -79 -53 16 108 113 28 -64 -112 -91 9 81 62 4 -66 -84 -3 86 111 68 -32 -120 -99 -21 52 86 30 -58 -76 -31 46 118 94 -9 -88 -115 -63 41 85 47 -21 -77 -65 29 104 100 36 -68 -127 -78 8 69 76 4 -74 -68 -5 73 122 63 -46 -107 -104 -31 68 86 25 -41 -79 -40 62 110 81 2 -96 -123 -47 37 81 65 -22 -83 -50 23 93 112 25 -78 -116 -85 5 86 73 2 -57 -72 -11 86 107 54 -33 -118 -110 -13 61 86 46 -48 -81 -29 48 105 92 -14 -101 -112 -61 36 99 56 -19 -68 -60 22 104 93 22 -69 -129 -85 16 78 81 16 -67 -70 0 70 106 62 -53 -116 -99 -29 68 98 33 -39 -71 -41 51 110 71 -10 -97 -126 -51 48 86 68 -10 -80 -55 24 86 99 25 -85 -121 -78 5 92 88 5 -55 -68 -16 76 106 44 -44 -115 -114 -14 73 91 49 -36 -82 -31 49 92 82 -16 -111 -112 -51 40 105 68 -17 -65 -56 13 97 89 12 -75 -126 -88 24 91 84 26 -60 -76 -4 66 95 54 -55 -123 -95 -20 74 110 43 -38 -68 -44 38 102 64 -23 -98 -124 -50 57 100 71 -3 -76 -62 20 78 84 21 -89 -124 -69 16 96 100 15 -57 -67 -24 65 98 34 -51 -114 -108 -9 86 100 54 -29 -85 -40 42 83 69 -19 -113 -112 -41 49 112 83 -14 -67 -60 0 81 84 4 -77 -120 -81 34 103 92 28 -56 -84 -14 59 80 45 -56 -123 -90 -7 79 116 53 -40 -72 -47 26 91 59 -29 -96 -115 -45 72 109 77 0 -77 -72 12 68 75 13 -88 -123 -60 27 105 110 20 -61 -75 -32 52 91 29 -56 -109 -99 0 97 108 56 -30 -89 -53 32 72 60 -18 -110 -105 -29 61 121 88 -14 -73 -69 -13 70 77 1 -74 -111 -69 44 115 96 28 -62 -92 -27 48 73 40 -52 -116 -80 5 90 124 55 -47 -82 -63 15 82 55 -29 -91 -103 -31 80 120 80 -1 -88 -82 -2 59 67 12 -81 -112 -50 42 114 112 16 -69 -86 -45 39 83 31 -51 -100 -86 13 108 112 54 -40 -103 -64 18 66 59 -16 -98 -90 -15 72 127 84 -20 -83 -83 -23 66 73 4 -65 -99 -58 56 121 96 24 -71 -107 -38 38 70 44 -44 -105 -66 16 100 126 46 -55 -94 -76 5 80 56 -20 -79 -92 -16 91 118 74 -12 -101 -95 -12 51 73 22 -69 -96 -36 46 120 108 6 -80 -99 -57 38 83 34 -34 -87 -73 25 109 108 47 -53 -118 -73 11 65 67 -5 -83 -76 -9 75 127 73 -36 -98 -98 -31 64 75 15 -49 -89 -43 60 115 91 12 -90 -116 -46 32 77 57 -34 -86 -53 20 102 119 30 -67 -110 -87 5 82 62 -2 -65 -83 -7 87 109 67 -31 -117 -101 -19 54 86 35 -57 -79 -31 47 117 92 -12 -90 -113 -61 44 88 49 -18 -75 -63 27 96 99 35 -73 -128 -76 9 76 86 5 -69 -66 -12 72 117 55 -46 -109 -110 -27 73 86 35 -34 -84 -35 58 99 81 -3 -108 -119 -45 36 97 70 -21 -69 -53 11 96 100 13 -73 -120 -91 17 91 77 21 -56 -78 -6 71 95 54 -50 -123 -98 -19 68 104 43 -43 -68 -41 39 106 69 -22 -96 -122 -52 58 100 72 -3 -78 -62 19 78 86 18 -89 -121 -70 15 100 101 13 -56 -67 -25 64 96 34 -50 -115 -108 -6 87 100 57 -31 -86 -38 37 81 70 -22 -113 -107 -42 53 118 78 -13 -66 -65 0 81 76 4 -75 -122 -74 40 103 98 31 -65 -80 -19 44 82 42 -60 -113 -87 -7 96 120 48 -33 -78 -62 28 83 51 -20 -98 -116 -27 72 114 89 -8 -85 -68 -4 59 80 8 -84 -105 -60 37 120 101 19 -57 -89 -39 50 76 32 -44 -112 -86 16 94 117 62 -47 -93 -56 10 75 62 -30 -92 -92 -30 82 127 75 -11 -83 -92 -11 62 65 15 -71 -109 -43 51 112 110 16 -78 -92 -47 31 84 36 -50 -90 -77 14 113 115 46 -42 -107 -73 16 68 57 -7 -91 -88 -6 75 126 82 -29 -96 -88 -28 60 78 12 -58 -88 -51 57 119 91 14 -80 -115 -46 35 72 52 -37 -93 -56 22 100 121 38 -66 -105 -84 4 82 62 -8 -67 -83 -9 88 113 68 -25 -114 -101 -19 51 82 30 -59 -79 -32 45 118 93 -9 -88 -114 -63 42 87 48 -18 -77 -64 30 98 99 38 -72 -126 -75 6 78 84 5 -67 -66 -13 76 116 52 -44 -108 -111 -21 73 83 39 -37 -84 -34 55 97 84 -8 -110 -113 -49 36 101 67 -20 -65 -55 12 96 96 13 -73 -124 -86 25 88 83 23 -62 -75 -5 63 98 53 -57 -118 -97 -20 77 110 43 -35 -71 -47 46 99 62 -17 -99 -123 -42 57 99 80 -8 -80 -55 10 73 87 10 -89 -115 -73 20 109 94 20 -51 -83 -25 64 85 37 -47 -124 -95 3 83 115 59 -41 -79 -44 23 84 64 -29 -100 -105 -42 72 120 75 -2 -76 -78 3 68 70 14 -80 -119 -55 38 107 109 19 -65 -79 -38 43 86 30 -53 -102 -90 7 103 111 55 -35 -99 -59 22 68 65 -19 -102 -93 -22 69 129 81 -21 -82 -84 -22 67 71 2 -63 -106 -56 56 113 100 26 -78 -101 -38 32 74 46 -49 -97 -66 11 105 123 39 -50 -100 -81 13 76 54 -7 -80 -93 -6 81 116 82 -25 -106 -89 -23 52 83 16 -64 -83 -44 50 123 94 5 -77 -118 -53 41 74 49 -26 -93 -58 29 95 115 40 -72 -112 -77 -1 82 70 -7 -65 -74 -13 88 115 58 -31 -115 -108 -15 59 80 41 -52 -82 -28 46 108 93 -11 -97 -113 -61 43 95 53 -16 -71 -65 25 98 93 29 -72 -130 -74 12 80 90 11 -63 -65 -11 69 112 47 -51 -109 -108 -19 80 91 42 -33 -83 -38 50 90 73 -14 -112 -114 -44 43 108 74 -17 -64 -59 6 89 85 6 -75 -124 -79 33 97 92 26 -62 -78 -13 55 89 46 -61 -118 -91 -14 88 116 46 -33 -77 -54 34 87 55 -16 -103 -118 -29 65 110 88 -10 -81 -63 -4 64 82 4 -81 -107 -69 37 117 97 23 -55 -93 -32 53 72 37 -48 -116 -81 10 90 123 56 -49 -85 -62 11 83 55 -26 -84 -101 -28 85 118 79 -7 -93 -86 -6 55 72 17 -78 -100 -46 42 122 108 8 -72 -97 -52 43 79 34 -36 -97 -76 25 102 112 54 -56 -109 -66 7 68 71 -15 -83 -76 -17 81 127 67 -25 -98 -104 -18 61 70 26 -53 -97 -33 55 108 99 0 -95 -105 -55 32 90 49 -32 -73 -65 20 109 103 30 -61 -126 -80 16 72 77 9 -75 -71 -5 71 117 62 -46 -111 -103 -28 71 89 30 -37 -82 -39 58 101 77 -5 -104 -118 -45 38 95 70 -21 -72 -52 12 92 98 12 -74 -120 -87 23 93 84 24 -57 -79 -8 65 91 53 -54 -121 -92 -17 79 109 44 -39 -71 -50 40 96 58 -18 -100 -122 -37 62 104 82 -5 -81 -61 5 69 87 8 -87 -110 -70 29 114 97 21 -54 -86 -27 58 75 35 -48 -120 -86 7 84 118 57 -47 -81 -57 15 85 59 -29 -92 -104 -31 80 119 77 -5 -88 -82 -4 55 73 15 -80 -104 -48 38 120 107 11 -67 -94 -50 45 78 30 -39 -100 -79 24 101 114 56 -55 -106 -65 6 70 68 -20 -84 -78 -20 83 128 68 -21 -96 -103 -16 59 69 25 -58 -95 -32 51 111 104 3 -91 -102 -58 33 91 44 -30 -76 -68 24 106 101 37 -63 -124 -79 13 71 77 7 -75 -68 -7 72 118 59 -45 -106 -108 -25 72 83 34 -35 -85 -35 57 100 84 -6 -108 -115 -50 37 100 67 -22 -67 -59 12 97 91 13 -71 -126 -83 25 88 86 23 -63 -73 -9 58 97 49 -60 -114 -96 -18 85 107 41 -30 -78 -51 43 86 60 -14 -107 -118 -33 55 108 85 -13 -77 -63 -1 74 85 3 -78 -115 -72 39 110 94 28 -60 -88 -22 49 77 43 -55 -114 -79 2 94 123 49 -41 -83 -66 22 83 51 -18 -90 -105 -18 77 115 89 -13 -92 -78 -13 56 80 8 -76 -94 -54 47 124 98 16 -68 -108 -45 44 70 43 -37 -103 -67 19 97 120 48 -60 -99 -76 4 79 64 -14 -72 -86 -14 88 114 71 -24 -111 -97 -18 52 83 28 -61 -80 -35 45 122 92 -7 -85 -116 -59 45 81 51 -16 -84 -61 29 93 105 34 -78 -117 -77 4 84 83 1 -58 -71 -16 80 105 47 -38 -118 -107 -12 67 92 48 -46 -79 -31 40 99 78 -23 -101 -113 -58 54 104 65 -6 -73 -66 19 83 81 21 -85 -127 -68 20 97 101 15 -58 -70 -27 60 93 32 -49 -114 -101 2 90 104 60 -38 -88 -44 26 78 70 -27 -103 -101 -37 67 125 75 -8 -75 -81 -2 70 66 13 -74 -117 -53 43 108 110 17 -72 -86 -42 38 85 32 -49 -96 -85 15 109 111 54 -44 -107 -65 14 65 68 -13 -91 -81 -20 76 129 72 -25 -91 -97 -20 65 68 20 -55 -100 -39 56 109 101 11 -91 -103 -51 31 88 46 -36 -79 -63 18 109 103 34 -57 -124 -80 14 72 75 8 -75 -69 -7 72 119 60 -47 -105 -104 -25 74 84 34 -36 -83 -37 55 98 79 -7 -108 -115 -46 37 101 69 -21 -67 -60 8 94 89 14 -72 -126 -81 26 89 89 23 -66 -73 -11 57 95 48 -59 -112 -98 -13 89 108 44 -29 -83 -50 40 83 61 -14 -107 -109 -30 58 116 84 -15 -74 -66 -9 74 78 0 -74 -114 -68 45 110 101 28 -69 -91 -27 39 79 41 -57 -104 -75 3 103 120 46 -41 -94 -72 19 73 54 -10 -92 -95 -11 72 121 85 -27 -96 -85 -27 62 78 10 -61 -90 -51 58 114 93 15 -84 -113 -42 33 76 51 -37 -87 -57 15 103 116 28 -60 -108 -87 13 80 64 10 -69 -82 -1 75 107 68 -45 -113 -94 -27 65 96 26 -42 -74 -44 54 107 75 -6 -100 -122 -44 43 92 73 -18 -77 -54 11 87 99 12 -77 -116 -85 23 98 84 23 -56 -82 -12 63 90 49 -54 -121 -91 -13 81 117 44 -37 -76 -55 32 90 56 -16 -98 -116 -32 65 110 88 -13 -81 -67 -6 65 82 4 -80 -106 -68 42 118 96 25 -62 -96 -32 44 74 43 -51 -111 -72 9 98 124 45 -46 -93 -74 15 79 53 -12 -83 -97 -13 80 118 83 -23 -100 -86 -22 54 83 11 -62 -86 -49 52 122 90 10 -81 -115 -47 39 74 56 -30 -90 -55 19 98 114 30 -68 -109 -86 10 86 66 6 -63 -84 -4 80 105 63 -42 -120 -96 -22 62 98 33 -46 -73 -44 47 108 72 -11 -98 -124 -45 50 92 75 -12 -80 -53 14 82 96 10 -82 -114 -80 24 104 87 19 -54 -83 -16 60 83 45 -54 -122 -87 -7 83 119 46 -39 -76 -56 29 87 55 -19 -95 -113 -27 72 111 87 -13 -87 -69 -8 63 81 7 -77 -102 -62 45 120 95 22 -66 -101 -36 42 71 44 -43 -104 -66 14 100 125 44 -53 -98 -79 12 79 54 -7 -77 -92 -8 81 115 79 -28 -108 -90 -26 55 87 18 -58 -79 -45 56 118 86 5 -87 -122 -48 39 80 62 -26 -84 -54 17 94 108 21 -72 -114 -88 15 87 74 15 -59 -79 -5 73 98 57 -50 -119 -95 -20 72 106 37 -40 -72 -50 43 99 63 -12 -100 -122 -38 54 102 82 -13 -77 -61 2 75 89 5 -79 -111 -75 33 108 93 26 -59 -92 -21 49 80 44 -57 -112 -80 -2 94 120 46 -39 -86 -67 24 79 52 -16 -92 -103 -16 75 118 86 -20 -91 -78 -21 63 80 7 -65 -94 -53 55 117 93 18 -81 -109 -39 32 77 51 -43 -91 -62 13 104 115 34 -55 -110 -85 15 75 63 5 -73 -81 -3 75 112 70 -42 -109 -97 -28 68 89 26 -40 -80 -45 57 107 75 -2 -103 -118 -44 41 94 72 -22 -73 -57 9 92 93 12 -73 -120 -82 28 92 88 24 -65 -77 -11 56 95 48 -60 -113 -94 -16 90 111 43 -31 -85 -54 37 77 63 -15 -105 -108 -27 59 119 84 -17 -76 -73 -11 73 74 4 -69 -112 -60 50 107 102 23 -74 -93 -36 36 85 39 -53 -94 -74 9 109 112 44 -43 -106 -73 17 67 67 -8 -89 -82 -10 73 126 70 -32 -94 -100 -25 66 76 23 -47 -92 -39 57 106 95 3 -100 -107 -50 34 94 54 -27 -72 -64 18 102 95 26 -68 -128 -77 18 79 87 12 -68 -66 -16 65 109 45 -51 -110 -108 -15 82 94 49 -35 -87 -39 40 86 72 -21 -107 -106 -44 56 117 71 -9 -71 -76 6 76 71 14 -78 -122 -59 33 103 108 19 -69 -80 -37 47 87 31 -49 -104 -90 13 100 110 58 -46 -101 -58 13 72 67 -22 -90 -86 -23 80 126 69 -16 -92 -99 -12 60 69 25 -65 -96 -36 47 115 102 0 -84 -106 -58 41 85 43 -25 -86 -67 29 98 105 40 -74 -115 -72 4 83 79 -1 -62 -72 -19 82 107 53 -36 -117 -106 -10 63 94 47 -48 -77 -35 36 103 74 -22 -94 -115 -51 59 102 70 -2 -79 -65 15 71 85 16 -86 -116 -70 23 110 97 18 -53 -84 -28 60 80 37 -45 -120 -86 7 85 120 53 -48 -84 -61 15 83 56 -20 -87 -104 -24 78 115 82 -15 -97 -80 -11 55 84 11 -72 -91 -52 49 121 94 11 -76 -111 -44 40 71 50 -35 -93 -57 18 98 117 32 -66 -108 -85 11 82 65 6 -68 -85 -5 76 104 68 -42 -116 -93 -26 66 92 31 -42 -75 -46 50 104 72 -6 -101 -122 -40 45 97 77 -19 -75 -56 3 87 90 8 -75 -119 -79 33 98 90 26 -65 -81 -17 49 88 45 -59 -110 -90 -8 96 112 47 -31 -90 -60 31 75 59 -16 -101 -98 -22 65 124 82 -21 -80 -84 -17 68 71 11 -63 -107 -50 52 109 104 15 -84 -94 -46 33 87 41 -39 -84 -71 19 108 105 41 -58 -119 -73 10 69 75 -3 -77 -72 -13 74 120 56 -36 -105 -107 -16 71 82 39 -45 -87 -30 46 99 87 -16 -101 -110 -54 50 103 60 -7 -73 -67 19 85 83 22 -82 -124 -67 19 99 98 11 -59 -76 -28 63 89 35 -46 -116 -96 5 86 110 58 -45 -86 -50 18 84 62 -27 -91 -103 -33 79 115 75 -8 -92 -82 -5 56 77 16 -77 -96 -48 41 124 100 9 -70 -107 -47 44 72 43 -34 -99 -62 21 95 119 40 -65 -105 -81 7 83 65 -2 -67 -85 -7 82 105 67 -36 -116 -94 -23 61 95 30 -47 -75 -46 49 108 74 -7 -98 -121 -44 47 94 74 -19 -76 -54 8 85 93 7 -76 -119 -81 31 99 90 27 -63 -80 -16 51 90 46 -57 -110 -87 -9 96 112 47 -32 -90 -60 31 73 60 -13 -101 -99 -22 64 125 81 -21 -78 -85 -14 68 70 12 -64 -106 -48 52 108 104 13 -85 -97 -47 34 87 41 -38 -83 -74 19 107 103 42 -59 -120 -73 9 72 77 -4 -74 -68 -17 78 116 53 -37 -109 -108 -12 69 85 42 -46 -86 -32 42 100 83 -19 -100 -111 -53 56 103 63 -5 -76 -68 19 78 85 20 -86 -119 -68 21 106 99 13 -54 -81 -29 63 80 38 -46 -116 -88 6 85 116 54 -47 -84 -58 17 86 56 -20 -85 -104 -25 79 113 81 -13 -98 -80 -13 56 83 14 -68 -91 -51 49 120 93 12 -78 -112 -43 37 76 51 -36 -89 -58 15 102 113 28 -61 -111 -87 16 79 69 10 -70 -80 -3 70 106 64 -50 -112 -99 -26 75 97 34 -36 -82 -44 50 95 71 -9 -105 -112 -41 47 110 72 -17 -68 -68 3 83 78 9 -71 -123 -65 36 98 101 21 -70 -78 -28 45 91 36 -51 -102 -90 7 100 108 55 -45 -102 -56 15 71 69 -20 -91 -87 -26 78 125 70 -19 -94 -97 -9 61 70 25 -66 -94 -36 46 115 100 -2 -82 -108 -55 46 84 49 -20 -87 -61 27 91 106 34 -77 -112 -78 7 92 78 4 -57 -80 -14 76 96 54 -41 -124 -95 -11 69 108 43 -43 -74 -49 37 97 61 -17 -97 -119 -35 62 105 83 -13 -81 -62 -3 71 84 4 -74 -110 -70 44 111 95 24 -69 -94 -27 39 80 46 -52 -99 -74 6 105 113 42 -42 -104 -71 18 67 62 -4 -90 -83 -12 72 124 72 -34 -95 -101 -23 70 77 25 -50 -94 -37 56 103 95 -3 -99 -106 -54 42 98 52 -20 -72 -68 22 95 90 28 -77 -125 -70 15 89 94 8 -59 -71 -26 68 96 39 -45 -115 -101 -2 80 105 55 -45 -80 -47 24 89 64 -26 -92 -107 -36 74 113 77 -6 -90 -75 -2 60 80 11 -78 -97 -56 43 122 96 15 -69 -106 -41 43 74 47 -40 -100 -62 14 97 119 35 -58 -104 -83 13 79 62 4 -74 -83 -6 73 113 68 -41 -107 -96 -27 69 90 29 -38 -83 -44 53 99 79 -5 -105 -113 -43 41 106 70 -21 -69 -66 10 89 81 13 -74 -126 -67 30 93 100 18 -66 -73 -28 51 92 33 -51 -108 -95 7 95 108 57 -43 -95 -53 16 76 67 -22 -90 -92 -27 79 122 72 -10 -94 -92 -9 55 76 24 -70 -90 -40 45 121 94 1 -78 -110 -52 46 77 51 -26 -89 -59 21 91 112 29 -72 -110 -84 12 89 74 10 -61 -84 -7 73 97 59 -48 -119 -92 -19 75 106 38 -36 -77 -50 44 92 63 -12 -106 -113 -33 53 112 82 -18 -74 -69 -5 78 77 6 -70 -118 -64 45 106 102 21 -73 -87 -37 40 87 35 -47 -94 -82 14 106 107 51 -51 -110 -64 11 71 69 -13 -80 -79 -21 81 121 62 -26 -104 -101 -14 61 79 34 -56 -84 -35 41 112 88 -13 -88 -113 -54 52 91 62 -10 -82 -60 21 81 96 18 -81 -113 -79 20 102 87 19 -57 -84 -17 62 84 46 -52 -118 -85 -6 85 115 43 -37 -84 -61 30 83 57 -12 -98 -104 -19 67 119 86 -22 -85 -79 -18 67 75 8 -60 -103 -49 56 108 98 14 -88 -99 -48 35 89 45 -37 -80 -70 20 106 101 40 -61 -121 -73 12 76 84 1 -68 -70 -17 76 112 49 -37 -113 -106 -9 68 94 47 -47 -81 -40 33 98 73 -22 -95 -114 -46 63 104 74 -4 -82 -66 8 66 85 12 -81 -107 -69 33 115 94 21 -60 -97 -31 46 75 47 -48 -107 -74 6 100 120 41 -46 -96 -76 21 74 57 -5 -85 -86 -7 73 121 75 -35 -98 -96 -25 71 80 25 -46 -92 -39 57 104 89 -3 -100 -107 -50 40 99 57 -17 -71 -67 20 93 85 25 -76 -127 -70 16 94 97 11 -59 -72 -27 64 94 36 -43 -116 -96 6 83 110 54 -48 -84 -55 18 87 60 -24 -86 -103 -30 78 112 80 -13 -94 -78 -13 59 83 12 -70 -90 -53 49 120 90 14 -78 -111 -40 35 81 55 -37 -86 -56 14 102 109 26 -61 -118 -81 20 77 75 12 -74 -71 -11 67 108 51 -50 -107 -104 -18 80 91 45 -37 -87 -38 39 89 75 -21 -103 -104 -46 59 115 67 -8 -78 -77 7 70 75 16 -81 -114 -56 33 114 103 12 -62 -94 -42 51 76 40 -39 -108 -73 16 92 121 44 -58 -95 -75 11 81 62 -5 -75 -90 -10 77 109 74 -34 -109 -92 -25 67 90 25 -44 -82 -46 57 102 79 -2 -102 -115 -42 40 102 65 -22 -70 -64 9 91 84 16 -70 -125 -68 27 93 100 20 -68 -74 -28 52 93 38 -47 -106 -95 8 90 108 57 -46 -91 -53 14 78 66 -23 -86 -95 -28 81 115 73 -15 -100 -88 -12 54 84 19 -67 -87 -47 46 120 88 5 -84 -116 -46 42 81 61 -28 -85 -56 14 94 106 21 -68 -116 -84 20 85 78 17 -69 -76 -8 60 101 51 -56 -108 -98 -16 89 102 46 -32 -88 -46 35 80 71 -18 -103 -99 -37 65 120 72 -11 -79 -85 0 66 71 20 -75 -107 -48 40 115 102 8 -67 -100 -48 47 77 43 -31 -98 -67 22 93 116 39 -66 -104 -78 8 87 65 4 -68 -84 -8 77 106 67 -40 -112 -91 -22 73 98 33 -40 -80 -47 48 94 71 -8 -106 -112 -39 50 110 75 -18 -70 -71 1 82 78 12 -72 -120 -61 37 100 105 17 -70 -83 -40 48 85 34 -42 -100 -85 17 97 112 54 -56 -100 -64 7 80 67 -15 -73 -87 -17 84 112 69 -26 -110 -93 -16 57 90 27 -56 -79 -46 49 112 77 -2 -93 -120 -42 43 92 73 -22 -76 -58 5 90 93 10 -70 -120 -78 31 93 94 25 -67 -76 -22 50 95 38 -55 -103 -95 0 96 104 52 -43 -98 -53 19 75 69 -23 -91 -92 -27 79 122 70 -15 -96 -92 -8 57 77 26 -67 -88 -41 42 119 93 0 -79 -114 -52 46 80 57 -23 -89 -56 14 93 107 22 -72 -114 -84 22 90 80 19 -66 -79 -10 62 97 51 -55 -111 -95 -13 89 103 44 -35 -91 -50 36 78 69 -18 -102 -98 -33 65 122 70 -14 -80 -89 -2 65 69 20 -72 -103 -46 38 115 102 5 -72 -102 -49 48 78 44 -27 -94 -69 22 91 116 35 -68 -107 -83 11 86 70 9 -65 -85 -6 72 102 61 -47 -115 -91 -21 77 101 36 -35 -83 -48 45 88 68 -12 -107 -107 -36 54 117 76 -16 -73 -77 0 76 71 16 -75 -116 -52 37 107 104 11 -70 -90 -46 46 83 34 -35 -99 -77 21 93 113 47 -63 -101 -72 7 83 65 -6 -69 -87 -12 81 105 69 -36 -112 -91 -21 65 96 30 -43 -78 -47 49 98 73 -7 -102 -114 -38 47 105 74 -20 -72 -68 3 83 78 14 -74 -120 -64 36 100 104 17 -69 -81 -37 49 88 35 -43 -102 -84 17 95 111 55 -54 -97 -61 8 81 66 -15 -73 -92 -18 85 110 69 -24 -109 -92 -19 59 91 25 -53 -81 -47 49 109 77 0 -96 -117 -41 42 96 68 -22 -74 -60 4 91 88 14 -70 -123 -72 30 93 98 17 -69 -77 -30 51 95 37 -48 -105 -92 8 92 106 55 -48 -97 -55 13 80 67 -23 -83 -94 -25 82 113 74 -16 -104 -89 -14 56 87 19 -63 -83 -48 49 115 82 5 -89 -117 -42 41 87 64 -28 -80 -59 9 95 95 17 -67 -120 -78 27 87 89 19 -68 -72 -23 57 99 38 -51 -106 -99 1 89 101 55 -44 -94 -48 21 82 67 -23 -91 -98 -32 79 115 74 -11 -98 -85 -9 57 82 18 -67 -85 -49 47 118 89 7 -81 -115 -44 38 84 60 -32 -83 -61 12 100 103 24 -65 -119 -79 22 82 86 14 -71 -74 -16 61 106 44 -50 -108 -102 -6 84 100 53 -43 -89 -43 25 86 72 -25 -92 -104 -36 75 113 76 -9 -93 -79 -4 59 81 16 -73 -94 -53 44 119 90 12 -79 -110 -41 40 81 54 -36 -88 -60 14 102 106 28 -60 -115 -81 21 80 81 11 -73 -73 -14 65 109 49 -47 -108 -105 -10 82 95 50 -43 -87 -40 29 90 72 -25 -93 -109 -39 70 108 75 -7 -88 -75 -2 62 82 13 -76 -99 -58 43 117 91 17 -74 -105 -38 39 79 52 -41 -91 -65 8 103 110 32 -57 -115 -78 20 73 76 5 -75 -73 -15 68 114 50 -43 -106 -107 -12 75 93 49 -45 -84 -36 34 96 75 -22 -93 -109 -43 68 103 75 -7 -88 -70 0 65 84 11 -76 -101 -63 42 113 90 19 -72 -99 -34 36 82 50 -45 -90 -69 10 104 111 38 -49 -116 -75 17 73 75 1 -78 -73 -16 73 115 53 -37 -107 -108 -9 70 89 45 -50 -83 -37 36 101 76 -21 -91 -115 -43 65 101 75 -8 -86 -64 1 68 87 7 -76 -105 -67 42 112 92 22 -71 -96 -33 38 84 47 -48 -92 -75 9 105 107 40 -50 -112 -68 16 72 74 -5 -78 -75 -19 78 116 54 -33 -107 -104 -8 67 90 43 -52 -79 -38 37 105 73 -15 -92 -119 -42 60 99 76 -12 -84 -62 2 75 85 7 -73 -109 -69 44 105 96 24 -74 -89 -31 40 87 43 -48 -94 -82 10 103 104 46 -52 -111 -66 13 74 74 -11 -76 -80 -21 81 115 59 -28 -111 -99 -13 62 92 36 -53 -77 -45 42 108 71 -10 -93 -119 -38 54 100 79 -19 -79 -64 -2 81 86 10 -69 -115 -68 39 100 99 21 -73 -82 -35 43 88 37 -44 -97 -84 17 98 108 52 -54 -104 -63 8 80 72 -13 -74 -85 -19 83 109 66 -27 -113 -93 -16 61 96 30 -50 -77 -46 47 106 72 -6 -99 -115 -39 48 102 73 -23 -72 -68 3 85 80 14 -71 -121 -63 36 101 102 15 -70 -83 -36 52 88 36 -39 -103 -84 17 93 111 48 -58 -97 -68 8 82 64 -9 -72 -91 -13 78 107 72 -33 -108 -89 -23 67 92 27 -46 -83 -46 52 98 79 -3 -104 -110 -43 45 108 66 -18 -70 -73 11 84 78 18 -77 -118 -60 27 104 102 12 -61 -87 -38 55 81 40 -39 -109 -78 13 91 117 45 -54 -94 -74 16 82 60 -2 -79 -90 -9 73 111 71 -38 -103 -94 -22 72 86 31 -44 -89 -40 48 96 86 -11 -99 -106 -49 52 107 64 -11 -79 -71 14 76 83 23 -82 -110 -64 25 111 94 15 -60 -93 -31 52 78 44 -46 -107 -74 5 97 118 38 -48 -102 -75 21 74 63 -2 -86 -82 -13 69 121 65 -36 -98 -101 -14 71 80 38 -50 -89 -35 41 103 86 -17 -93 -113 -50 57 99 70 -10 -85 -63 10 71 89 14 -80 -108 -71 34 110 90 22 -67 -94 -25 42 83 46 -50 -97 -78 5 103 109 41 -48 -110 -66 17 72 74 -8 -81 -77 -20 79 117 58 -28 -106 -101 -8 60 89 37 -56 -80 -41 38 105 74 -12 -92 -119 -41 55 97 77 -19 -84 -62 -3 80 86 7 -69 -114 -67 44 101 97 20 -75 -85 -35 41 89 39 -45 -95 -84 16 98 108 50 -57 -107 -65 9 82 70 -11 -70 -85 -18 82 107 66 -34 -115 -92 -19 64 97 30 -48 -78 -49 48 98 71 -5 -102 -112 -38 48 109 73 -20 -73 -71 2 82 75 17 -74 -117 -56 36 106 103 11 -69 -89 -42 51 82 39 -36 -104 -74 18 91 115 43 -62 -100 -77 15 84 63 1 -72 -87 -7 73 109 66 -44 -106 -95 -22 79 91 36 -39 -90 -42 44 92 79 -16 -102 -103 -46 60 113 67 -10 -80 -75 8 69 82 17 -79 -106 -58 32 116 94 14 -67 -100 -34 47 78 48 -43 -96 -67 10 100 113 33 -53 -110 -75 21 74 76 4 -79 -76 -14 68 112 53 -40 -105 -104 -9 74 91 47 -48 -81 -38 34 98 74 -20 -94 -111 -40 66 105 77 -13 -86 -67 -4 68 85 9 -71 -102 -62 48 109 93 19 -82 -97 -39 38 89 46 -41 -86 -72 17 102 98 41 -61 -115 -69 11 83 82 -3 -64 -77 -22 77 101 53 -39 -117 -93 -8 71 107 41 -43 -80 -54 36 91 63 -9 -99 -110 -27 57 113 78 -23 -77 -77 -11 74 73 18 -65 -110 -49 44 106 100 5 -78 -98 -50 47 83 43 -26 -91 -67 22 89 110 32 -72 -107 -80 12 94 74 12 -65 -84 -9 64 100 58 -52 -109 -93 -13 87 101 43 -36 -90 -50 31 81 71 -20 -97 -96 -37 67 118 69 -11 -89 -88 -3 61 78 22 -71 -90 -50 43 119 90 6 -78 -114 -43 42 83 59 -33 -84 -60 10 98 102 24 -64 -118 -75 26 86 89 13 -69 -73 -23 63 102 41 -44 -108 -100 1 83 104 52 -50 -86 -53 20 89 64 -19 -85 -103 -24 72 110 80 -23 -93 -82 -16 67 84 14 -55 -95 -49 52 105 91 6 -94 -102 -49 41 97 54 -22 -76 -70 19 88 93 29 -79 -115 -68 15 100 89 10 -58 -86 -24 64 84 47 -46 -112 -81 -3 90 115 42 -42 -92 -66 28 77 63 -7 -91 -87 -21 68 122 68 -27 -92 -99 -12 67 78 32 -59 -90 -38 41 110 89 -8 -86 -112 -49 52 89 67 -16 -85 -60 9 83 96 13 -71 -112 -75 34 99 91 20 -72 -81 -26 47 93 42 -49 -97 -88 9 96 104 52 -52 -101 -61 13 81 70 -15 -77 -89 -19 81 108 69 -27 -109 -89 -17 64 95 27 -48 -81 -47 50 99 75 -5 -103 -111 -41 47 109 65 -19 -73 -73 7 82 78 21 -75 -117 -58 29 107 99 9 -64 -93 -38 53 79 44 -39 -105 -73 9 92 117 37 -54 -100 -77 19 81 66 5 -80 -81 -11 69 114 59 -41 -102 -100 -13 75 87 42 -48 -89 -39 35 96 77 -19 -94 -111 -43 66 103 72 -10 -89 -71 0 66 87 11 -73 -103 -63 45 109 92 19 -81 -98 -37 37 88 46 -42 -87 -73
0.000000 0.050000 0.100000 0.150000 0.200000 0.250000 0.300000 0.350000 0.400000 0.450000 0.500000 0.550000 0.600000 0.650000 0.700000 0.750000 0.800000 0.850000 0.900000 0.950000 1.000000 1.050000 1.100000 1.150000 1.200000 1.250000 1.300000 1.350000 1.400000 1.450000 1.500000 1.550000 1.600000 1.650000 1.700000 1.750000 1.800000 1.850000 1.900000 1.950000 2.000000 2.050000 2.100000 2.150000 2.200000 2.250000 2.300000 2.350000 2.400000 2.450000 2.500000 2.550000 2.600000 2.650000 2.700000 2.750000 2.800000 2.850000 2.900000 2.950000 3.000000 3.050000 3.100000 3.150000 3.200000 3.250000 3.300000 3.350000 3.400000 3.450000 3.500000 3.550000 3.600000 3.650000 3.700000 3.750000 3.800000 3.850000 3.900000 3.950000 4.000000 4.050000 4.100000 4.150000 4.200000 4.250000 4.300000 4.350000 4.400000 4.450000 4.500000 4.550000 4.600000 4.650000 4.700000 4.750000 4.800000 4.850000 4.900000 4.950000 5.000000 5.050000 5.100000 5.150000 5.200000 5.250000 5.300000 5.350000 5.400000 5.450000 5.500000 5.550000 5.600000 5.650000 5.700000 5.750000 5.800000 5.850000 5.900000 5.950000 6.000000 6.050000 6.100000 6.150000 6.200000 6.250000 6.300000 6.350000 6.400000 6.450000 6.500000 6.550000 6.600000 6.650000 6.700000 6.750000 6.800000 6.850000 6.900000 6.950000 7.000000 7.049883 7.099536 7.148960 7.198159 7.247137 7.295896 7.344439 7.392769 7.440888 7.488800 7.536507 7.584012 7.631317 7.678425 7.725338 7.772059 7.818590 7.864932 7.911090 7.957064 8.002857 8.048471 8.093908 8.139170 8.184259 8.229178 8.273927 8.318509 8.362926 8.407180 8.451272 8.495205 8.538979 8.582596 8.626059 8.669369 8.712527 8.755536 8.798396 8.841109 8.883676 8.926100 8.968382 9.010522 9.052523 9.094385 9.136111 9.177701 9.219157 9.260480 9.301671 9.342732 9.383663 9.424467 9.465144 9.505695 9.546122 9.586425 9.626606 9.666667 9.706607 9.746428 9.786131 9.825718 9.865189 9.904545 9.943787 9.982916 10.021934 10.060840 10.099637 10.138324 10.176904 10.215376 10.253742 10.292002 10.330158 10.368211 10.406160 10.444007 10.481753 10.519398 10.556944 10.594391 10.631740 10.668992 10.706147 10.743206 10.780171 10.817041 10.853817 10.890500 10.927092 10.963591 11.000000 11.036319 11.072548 11.108688 11.144740 11.180705 11.216583 11.252374 11.288080 11.323701 11.359237 11.394689 11.430059 11.465345 11.500549 11.535672 11.570714 11.605676 11.640557 11.675360 11.710083 11.744729 11.779296 11.813787 11.848201 11.882538 11.916800 11.950987 11.985099 12.019137 12.053101 12.086993 12.120811 12.154557 12.188231 12.221834 12.255366 12.288827 12.322218 12.355540 12.388793 12.421977 12.455092 12.488140 12.521120 12.554033 12.586880 12.619660 12.652375 12.685024 12.717608 12.750127 12.782582 12.814973 12.847300 12.879565 12.911766 12.943906 12.975983 13.007998 13.039952 13.071845 13.103678 13.135450 13.167162 13.198814 13.230407 13.261942 13.293417 13.324834 13.356194 13.387495 13.418740 13.449927 13.481058 13.512132 13.543150 13.574112 13.605019 13.635870 13.666667 13.697409 13.728096 13.758730 13.789310 13.819836 13.850309 13.880729 13.911097 13.941412 13.971675 14.001887 14.032046 14.062155 14.092212 14.122219 14.152175 14.182081 14.211936 14.241742 14.271499 14.301206 14.330864 14.360473 14.390034 14.419547 14.449011 14.478428 14.507796 14.537118 14.566392 14.595620 14.624801 14.653935 14.683023 14.712065 14.741061 14.770012 14.798917 14.827777 14.856592 14.885362 14.914088 14.942769 14.971407 15.000000 15.028550 15.057056 15.085518 15.113938 15.142315 15.170649 15.198940 15.227189 15.255396 15.283561 15.311684 15.339765 15.367805 15.395804 15.423761 15.451678 15.479554 15.507390 15.535185 15.562940 15.590655 15.618330 15.645966 15.673562 15.701119 15.728636 15.756115 15.783555 15.810956 15.838318 15.865643 15.892929 15.920177 15.947387 15.974560 16.001695 16.028792 16.055853 16.082876 16.109863 16.136812 16.163725 16.190602 16.217442 16.244246 16.271014 16.297746 16.324442 16.351103 16.377729 16.404318 16.430873 16.457393 16.483878 16.510328 16.536743 16.563124 16.589471 16.615783 16.642062 16.668306 16.694516 16.720693 16.746836 16.772946 16.799023 16.825066 16.851076 16.877054 16.902998 16.928910 16.954789 16.980636 17.006451 17.032233 17.057983 17.083701 17.109388 17.135043 17.160666 17.186257 17.211818 17.237347 17.262845 17.288312 17.313747 17.339153 17.364527 17.389871 17.415184 17.440467 17.465720 17.490943 17.516136 17.541298 17.566431 17.591534 17.616608 17.641652 17.666667 17.691652 17.716608 17.741535 17.766433 17.791303 17.816143 17.840955 17.865738 17.890492 17.915219 17.939917 17.964586 17.989228 18.013842 18.038427 18.062985 18.087516 18.112018 18.136493 18.160941 18.185361 18.209754 18.234120 18.258458 18.282770 18.307055 18.331313 18.355544 18.379749 18.403927 18.428079 18.452204 18.476303 18.500376 18.524423 18.548443 18.572438 18.596407 18.620350 18.644267 18.668159 18.692025 18.715866 18.739682 18.763472 18.787237 18.810977 18.834691 18.858381 18.882046 18.905686 18.929302 18.952892 18.976458 19.000000 19.023517 19.047010 19.070479 19.093923 19.117343 19.140740 19.164112 19.187460 19.210785 19.234085 19.257362 19.280616 19.303846 19.327052 19.350235 19.373395 19.396532 19.419645 19.442735 19.465802 19.488846 19.511867 19.534866 19.557841 19.580794 19.603725 19.626632 19.649518 19.672380 19.695221 19.718039 19.740835 19.763608 19.786360 19.809089 19.831797 19.854482 19.877146 19.899788 19.922408 19.945007 19.967583 19.990139 20.012673 20.035185 20.057676 20.080146 20.102595 20.125022 20.147428 20.169813 20.192177 20.214521 20.236843 20.259145 20.281425 20.303685 20.325925 20.348144 20.370342 20.392520 20.414677 20.436814 20.458931 20.481027 20.503103 20.525159 20.547195 20.569211 20.591207 20.613183 20.635139 20.657076 20.678992 20.700889 20.722766 20.744624 20.766462 20.788281 20.810080 20.831859 20.853620 20.875361 20.897083 20.918785 20.940469 20.962133 20.983778 21.005405 21.027012 21.048601 21.070170 21.091721 21.113254 21.134767 21.156262 21.177738 21.199196 21.220635 21.242056 21.263458 21.284842 21.306208 21.327555 21.348884 21.370195 21.391488 21.412763 21.434019 21.455258 21.476479 21.497682 21.518867 21.540034 21.561184 21.582316 21.603430 21.624526 21.645605 21.666667 21.687711 21.708737 21.729746 21.750738 21.771712 21.792669 21.813609 21.834532 21.855437 21.876325 21.897197 21.918051 21.938888 21.959709 21.980512 22.001299 22.022068 22.042821 22.063558 22.084277 22.104980 22.125666 22.146336 22.166989 22.187626 22.208246 22.228850 22.249437 22.270008 22.290563 22.311102 22.331624 22.352130 22.372620 22.393094 22.413551 22.433993 22.454419 22.474829 22.495222 22.515600 22.535963 22.556309 22.576639 22.596954 22.617253 22.637537 22.657804 22.678057 22.698293 22.718514 22.738720 22.758910 22.779085 22.799244 22.819388 22.839517 22.859631 22.879729 22.899812 22.919880 22.939932 22.959970 22.979992
