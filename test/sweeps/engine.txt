1 34 63 86 104 114 115 108 98 84 69 53 45 40 41 50 62 80 93 106 116 117 113 97 77 50 18 -16 -48 -74 -95 -108 -113 -110 -102 -89 -73 -61 -49 -43 -40 -47 -57 -71 -88 -103 -111 -118 -114 -106 -87 -60 -30 -1 31 61 85 101 109 109 104 94 79 64 53 47 42 47 54 68 82 97 110 116 117 108 93 71 41 13 -18 -49 -72 -92 -105 -107 -105 -96 -84 -70 -59 -51 -46 -50 -53 -66 -78 -93 -105 -112 -112 -109 -98 -78 -54 -24 5 36 59 81 94 101 103 97 88 77 66 55 51 49 55 66 75 87 99 108 111 108 100 83 60 34 6 -22 -49 -70 -87 -98 -100 -96 -89 -80 -71 -61 -54 -53 -57 -63 -74 -85 -94 -103 -106 -105 -98 -84 -66 -43 -15 15 39 60 79 93 96 98 92 86 77 68 63 57 57 64 69 82 89 97 103 104 99 87 72 46 23 -3 -27 -54 -72 -88 -96 -97 -95 -88 -82 -73 -65 -60 -60 -61 -68 -73 -84 -93 -98 -100 -96 -89 -75 -54 -32 -7 21 45 67 82 91 99 99 96 87 78 70 63 60 59 65 70 79 88 95 97 99 90 79 61 38 13 -12 -39 -62 -83 -95 -100 -102 -99 -92 -82 -72 -64 -59 -59 -60 -67 -75 -82 -91 -97 -97 -93 -80 -64 -42 -17 11 37 61 82 96 106 108 104 93 86 74 64 58 57 58 64 71 81 91 97 98 95 85 69 49 19 -8 -37 -62 -82 -98 -108 -110 -107 -97 -84 -73 -61 -54 -51 -52 -60 -70 -81 -90 -99 -102 -98 -89 -69 -47 -20 9 41 65 88 104 112 113 107 96 83 71 59 50 50 49 58 70 83 94 102 106 101 90 68 46 15 -14 -45 -73 -95 -109 -116 -114 -106 -94 -77 -64 -55 -45 -46 -50 -60 -73 -86 -99 -108 -109 -103 -88 -68 -41 -9 25 55 81 102 114 117 112 101 87 72 57 48 43 44 51 62 76 93 105 112 110 103 85 60 30 -4 -36 -65 -92 -108 -118 -116 -107 -97 -80 -63 -51 -43 -43 -45 -54 -68 -85 -101 -112 -117 -112 -98 -78 -51 -16 15 51 78 100 113 117 114 102 87 70 55 45 41 43 51 65 79 95 107 116 118 108 90 66 33 0 -34 -66 -88 -105 -114 -113 -107 -92 -76 -60 -48 -42 -41 -47 -58 -72 -88 -104 -112 -117 -113 -100 -78 -50 -18 18 49 76 98 108 113 107 98 83 66 56 45 40 46 55 67 83 99 112 118 116 106 84 60 30 -5 -34 -63 -87 -101 -109 -107 -99 -87 -74 -60 -51 -45 -46 -55 -67 -79 -95 -106 -113 -115 -109 -93 -69 -43 -9 21 51 74 92 99 104 100 89 77 66 56 49 50 52 64 74 89 103 109 111 108 95 75 50 21 -10 -39 -62 -84 -95 -102 -99 -94 -83 -71 -62 -57 -53 -55 -62 -74 -85 -96 -107 -109 -107 -97 -81 -58 -34 -2 26 51 73 87 97 99 95 86 79 68 59 56 55 62 71 82 91 98 105 106 97 85 65 41 13 -16 -41 -62 -82 -95 -95 -96 -91 -83 -75 -65 -60 -59 -62 -68 -75 -86 -93 -101 -102 -97 -87 -69 -46 -20 5 34 56 77 89 96 99 96 87 79 71 64 59 59 65 72 80 87 97 99 96 90 75 55 30 3 -25 -50 -71 -87 -97 -102 -100 -93 -84 -75 -68 -62 -59 -61 -67 -77 -85 -91 -99 -98 -93 -77 -60 -37 -9 18 46 70 88 99 105 104 98 86 78 68 60 57 58 63 71 81 89 95 97 92 82 64 40 12 -15 -44 -66 -88 -103 -108 -108 -101 -91 -78 -68 -57 -53 -52 -60 -67 -79 -91 -97 -102 -97 -84 -68 -43 -15 13 45 71 92 105 110 112 104 91 77 65 54 51 51 56 66 78 91 99 105 101 90 70 47 16 -16 -50 -76 -96 -110 -114 -112 -102 -88 -76 -61 -51 -47 -49 -53 -67 -80 -95 -106 -108 -103 -92 -70 -42 -11 23 54 83 104 114 116 111 99 85 68 56 45 43 48 58 69 86 101 110 109 105 92 66 38 1 -30 -64 -89 -107 -119 -118 -108 -96 -78 -63 -48 -43 -43 -47 -59 -76 -91 -105 -114 -114 -104 -86 -61 -26 9 43 73 97 112 118 113 102 88 71 56 43 41 45 53 67 84 98 111 118 111 99 79 48 14 -23 -53 -83 -103 -116 -114 -108 -94 -77 -62 -51 -43 -41 -46 -60 -75 -92 -106 -116 -117 -108 -92 -66 -33 2 37 66 92 106 112 110 99 86 71 53 44 42 44 55 67 85 98 111 118 115 103 80 50 17 -19 -48 -76 -97 -106 -111 -103 -93 -79 -62 -52 -44 -46 -51 -64 -78 -94 -106 -114 -115 -107 -88 -65 -34 0 32 60 84 99 105 104 95 83 69 59 49 48 51 60 73 88 101 108 114 108 97 75 47 14 -18 -47 -71 -91 -98 -102 -98 -89 -77 -65 -56 -51 -51 -60 -68 -80 -96 -105 -111 -110 -99 -83 -58 -30 0 30 56 76 93 99 99 90 84 73 63 54 55 57 65 76 87 98 105 108 101 90 67 43 15 -17 -42 -66 -84 -94 -96 -96 -88 -79 -68 -64 -60 -60 -64 -71 -81 -92 -98 -103 -100 -92 -74 -54 -26 2 31 54 74 90 97 97 92 87 75 68 63 60 62 68 76 86 94 99 98 93 81 63 40 12 -18 -43 -67 -85 -94 -99 -98 -93 -86 -74 -65 -61 -60 -63 -69 -79 -86 -95 -98 -94 -86 -70 -48 -23 6 35 60 78 96 101 102 97 88 78 69 62 58 60 63 73 81 92 96 97 90 76 58 31 3 -25 -55 -78 -95 -105 -107 -102 -93 -83 -71 -61 -54 -56 -59 -67 -77 -89 -97 -101 -96 -84 -67 -39 -11 20 50 76 95 108 110 108 96 83 73 61 54 50 56 64 76 87 99 102 99 92 72 47 15 -18 -48 -76 -98 -110 -115 -112 -98 -86 -70 -57 -49 -46 -51 -61 -74 -87 -99 -106 -104 -95 -73 -48 -18 17 48 79 102 113 117 110 100 84 66 54 48 43 50 62 74 91 102 108 109 98 77 49 15 -19 -53 -83 -105 -114 -116 -111 -97 -81 -67 -49 -43 -44 -48 -60 -76 -92 -106 -111 -111 -98 -78 -49 -13 24 56 86 107 115 116 110 93 77 60 47 41 43 51 65 80 98 109 117 114 99 72 43 7 -31 -65 -89 -109 -116 -114 -103 -91 -70 -56 -45 -39 -43 -56 -69 -87 -104 -115 -119 -110 -92 -68 -35 0 37 69 94 111 115 111 97 83 65 50 43 41 50 60 76 94 107 117 118 106 86 60 23 -11 -47 -75 -98 -108 -110 -102 -92 -75 -62 -50 -43 -46 -53 -67 -83 -98 -112 -116 -114 -100 -77 -47 -13 23 53 80 96 107 105 98 85 71 57 48 46 49 60 73 89 102 113 115 108 92 66 37 1 -33 -61 -82 -97 -102 -102 -91 -79 -66 -56 -49 -50 -54 -68 -81 -94 -106 -110 -109 -100 -79 -54 -25 9 40 65 84 97 101 98 90 76 64 55 55 56 63 73 85 98 106 108 103 89 70 44 15 -18 -48 -72 -87 -94 -98 -94 -85 -73 -64 -58 -56 -60 -67 -77 -86 -100 -104 -103 -97 -81 -60 -34 -3 27 52 74 90 96 97 91 86 76 66 63 60 61 70 80 90 98 101 100 89 74 50 20 -4 -34 -62 -80 -93 -98 -98 -91 -84 -73 -66 -62 -60 -64 -71 -82 -91 -97 -96 -94 -84 -67 -38 -12 16 46 70 89 98 101 100 90 81 71 63 58 58 63 73 82 91 97 98 91 78 56 29 -1 -29 -56 -83 -95 -105 -104 -99 -90 -79 -67 -56 -57 -59 -65 -75 -84 -92 -98 -96 -87 -67 -44 -14 17 48 73 93 107 107 105 95 82 72 60 53 52 59 68 79 90 100 101 94 79 56 29 -5 -37 -67 -90 -106 -113 -110 -101 -87 -70 -59 -52 -46 -53 -63 -75 -88 -99 -104 -101 -88 -66 -39 -4 30 62 88 106 115 113 105 90 76 60 50 45 47 58 71 86 100 108 107 96 76 49 14 -22 -57 -84 -105 -116 -118 -106 -93 -77 -60 -49 -43 -46 -56 -68 -86 -102 -109 -112 -103 -85 -56 -21 16 52 84 105 116 117 108 92 76 60 46 40 42 52 69 84 103 114 114 106 87 60 25 -15 -51 -80 -104 -115 -116 -106 -93 -74 -57 -44 -40 -42 -50 -69 -87 -103 -115 -117 -109 -90 -60 -27 11 48 79 102 116 113 105 91 73 57 46 42 46 54 68 90 104 115 118 109 89 60 27 -10 -48 -78 -98 -111 -112 -104 -89 -72 -57 -45 -41 -48 -57 -73 -92 -105 -115 -117 -107 -87 -59 -25 12 49 75 97 107 110 101 87 71 58 48 45 49 61 76 92 107 114 114 104 85 57 22 -14 -47 -75 -93 -103 -104 -98 -86 -71 -57 -50 -48 -52 -66 -77 -92 -106 -112 -111 -99 -81 -53 -20 13 46 73 91 100 103 94 84 72 60 54 52 57 67 81 93 105 111 106 94 74 48 18 -15 -43 -69 -89 -98 -99 -91 -83 -71 -63 -55 -57 -60 -70 -82 -93 -103 -105 -102 -91 -71 -44 -14 15 45 70 86 95 99 94 85 76 66 61 58 63 68 80 93 98 102 98 87 69 44 13 -16 -44 -68 -86 -94 -100 -94 -88 -77 -68 -60 -58 -62 -70 -82 -91 -97 -99 -95 -85 -66 -40 -9 20 47 71 89 98 99 98 88 78 68 63 61 61 70 77 86 96 97 93 81 63 37 8 -22 -50 -75 -92 -102 -103 -97 -89 -79 -68 -59 -58 -60 -68 -78 -86 -95 -99 -93 -81 -60 -32 -2 30 58 84 99 107 106 101 84 73 62 55 53 58 66 78 91 98 100 93 79 56 25 -5 -40 -69 -95 -106 -112 -106 -96 -83 -68 -58 -52 -50 -59 -69 -83 -95 -102 -101 -94 -74 -50 -16 19 54 83 100 113 115 105 93 77 61 49 46 51 59 73 88 102 107 102 89 67 37 1 -36 -69 -96 -112 -118 -112 -99 -83 -67 -51 -43 -43 -54 -68 -83 -97 -107 -109 -102 -82 -54 -19 19 59 86 107 117 117 105 90 73 54 44 40 46 58 76 94 108 115 109 95 68 35 -3 -41 -75 -101 -113 -117 -111 -96 -76 -61 -45 -39 -43 -53 -70 -89 -105 -116 -114 -103 -81 -48 -12 26 65 92 109 115 111 99 80 63 48 42 41 51 65 85 101 115 118 110 90 60 25 -15 -51 -80 -104 -113 -112 -100 -83 -68 -53 -43 -42 -51 -62 -80 -98 -111 -117 -113 -96 -70 -36 1 39 71 94 107 109 102 88 71 57 45 44 48 60 78 92 107 116 114 100 76 45 8 -27 -61 -86 -101 -106 -103 -91 -76 -64 -51 -47 -49 -60 -75 -90 -105 -114 -113 -104 -82 -52 -20 18 49 76 93 104 102 92 80 65 56 51 51 59 72 86 99 110 112 103 86 60 27 -9 -39 -67 -88 -97 -101 -95 -81 -72 -61 -54 -54 -60 -70 -83 -96 -105 -107 -101 -87 -66 -36 -3 28 57 79 94 96 96 89 78 67 60 57 61 69 79 92 100 102 100 89 69 43 12 -19 -48 -71 -89 -96 -99 -92 -83 -73 -64 -61 -64 -67 -75 -86 -95 -101 -98 -90 -74 -50 -20 10 40 65 85 95 98 95 87 79 69 62 60 62 71 79 91 96 96 93 77 56 28 -4 -33 -62 -83 -98 -101 -100 -91 -83 -71 -62 -59 -60 -65 -75 -86 -93 -100 -95 -82 -62 -35 -5 28 59 82 97 105 106 96 83 73 62 56 54 60 71 83 95 100 98 87 68 40 8 -26 -58 -82 -102 -110 -108 -99 -87 -73 -61 -54 -53 -55 -70 -79 -95 -100 -100 -90 -71 -44 -10 26 58 87 105 111 110 102 85 69 56 48 49 55 70 82 96 103 105 92 72 43 11 -27 -62 -91 -110 -115 -111 -101 -82 -64 -54 -46 -46 -55 -69 -85 -100 -105 -108 -97 -72 -40 -5 34 68 94 111 118 110 97 79 61 49 42 46 56 71 91 104 112 110 95 69 37 -4 -42 -75 -100 -115 -115 -108 -90 -72 -56 -44 -39 -48 -58 -76 -94 -108 -115 -109 -94 -64 -29 11 53 85 105 116 117 102 87 66 51 41 42 50 64 85 102 115 116 109 87 56 16 -21 -60 -89 -110 -115 -110 -96 -80 -60 -47 -40 -45 -54 -73 -92 -107 -116 -115 -103 -78 -45 -4 32 67 93 109 110 105 87 70 56 46 42 50 62 79 98 113 117 113 96 68 32 -6 -44 -78 -97 -107 -108 -99 -82 -67 -53 -47 -46 -56 -70 -88 -104 -114 -114 -107 -86 -54 -18 19 53 79 99 105 101 90 76 62 53 49 53 63 77 95 105 111 110 95 71 39 6 -28 -59 -84 -97 -102 -94 -86 -73 -60 -53 -53 -57 -71 -83 -97 -106 -108 -102 -85 -62 -29 6 37 65 88 96 98 93 84 71 61 57 59 62 75 87 99 105 104 92 74 48 17 -15 -46 -72 -88 -96 -96 -92 -82 -71 -61 -59 -61 -66 -78 -89 -98 -101 -97 -86 -64 -37 -7 26 56 76 91 98 97 90 80 70 64 61 60 70 80 90 97 99 92 77 55 28 -4 -36 -62 -83 -98 -102 -98 -89 -77 -70 -60 -59 -63 -70 -81 -91 -96 -95 -89 -72 -47 -15 17 48 74 92 104 104 98 87 76 66 57 59 63 73 85 93 98 96 84 64 34 1 -33 -63 -90 -102 -108 -105 -94 -80 -69 -56 -55 -54 -64 -76 -89 -98 -99 -94 -76 -50 -19 19 51 82 101 112 110 100 88 72 59 49 49 58 70 84 96 103 99 87 63 34 -4 -43 -74 -99 -113 -116 -108 -92 -75 -58 -47 -46 -53 -64 -79 -94 -105 -107 -97 -75 -45 -9 30 66 94 111 118 111 96 79 60 47 41 46 58 76 93 106 111 104 87 56 19 -19 -59 -90 -107 -119 -112 -100 -81 -63 -48 -40 -44 -56 -72 -90 -106 -114 -111 -93 -66 -27 12 53 85 108 116 114 100 82 64 47 42 44 54 70 89 105 116 113 99 71 36 -4 -45 -80 -102 -115 -115 -103 -84 -66 -48 -40 -43 -52 -69 -89 -107 -116 -116 -100 -76 -41 -1 40 74 99 112 112 102 83 66 51 42 44 53 69 88 105 116 118 102 80 45 7 -33 -69 -93 -109 -108 -100 -86 -68 -53 -43 -44 -54 -70 -90 -106 -117 -116 -102 -79 -47 -10 30 65 88 104 107 98 85 69 56 48 47 57 70 87 103 113 114 104 79 50 11 -23 -55 -83 -97 -102 -97 -88 -73 -60 -52 -51 -58 -71 -86 -101 -110 -110 -98 -80 -51 -16 20 52 77 95 99 98 89 75 63 56 55 58 72 84 96 106 106 97 80 51 19 -16 -44 -71 -91 -97 -97 -90 -79 -70 -60 -58 -60 -71 -83 -94 -102 -102 -93 -78 -53 -24 8 40 68 88 96 96 93 82 71 62 58 63 68 79 90 99 102 94 80 55 25 -6 -40 -67 -86 -96 -100 -97 -86 -76 -66 -61 -61 -65 -75 -86 -96 -100 -92 -79 -60 -29 4 36 65 86 101 103 100 89 77 66 60 56 64 72 84 93 96 94 82 60 31 -4 -38 -67 -90 -104 -105 -103 -90 -77 -63 -56 -55 -60 -70 -83 -93 -98 -94 -85 -61 -32 6 42 72 96 108 109 105 89 74 62 53 52 57 68 82 97 103 101 86 61 28 -10 -46 -79 -100 -111 -114 -102 -87 -70 -56 -47 -48 -56 -70 -87 -101 -104 -100 -85 -57 -21 19 56 86 108 115 113 99 81 63 49 45 48 59 74 92 104 110 103 85 51 13 -28 -63 -95 -112 -119 -110 -92 -74 -56 -45 -43 -48 -63 -79 -100 -111 -111 -101 -77 -43 -2 42 76 103 117 117 106 87 66 49 41 42 53 68 88 107 117 112 94 67 28 -14 -54 -86 -107 -116 -112 -96 -78 -60 -44 -38 -46 -60 -79 -99 -112 -116 -108 -86 -54 -13 29 68 96 111 114 104 90 67 51 42 43 52 68 89 107 115 113 101 73 38 -2 -43 -78 -100 -111 -109 -96 -79 -60 -49 -44 -48 -61 -79 -97 -113 -116 -110 -89 -57 -20 21 59 86 101 107 100 87 69 56 47 45 57 70 87 104 115 116 98 74 42 2 -35 -68 -91 -102 -103 -95 -81 -65 -51 -48 -53 -63 -79 -96 -108 -112 -106 -87 -59 -26 12 47 74 93 100 98 88 74 62 54 54 60 72 86 100 108 108 97 74 43 8 -28 -58 -81 -93 -98 -93 -84 -71 -60 -57 -56 -65 -79 -90 -101 -104 -101 -84 -59 -30 6 39 66 85 96 98 92 81 69 61 59 61 71 84 93 100 100 92 73 47 14 -19 -50 -74 -92 -99 -97 -92 -79 -71 -62 -58 -66 -72 -85 -94 -99 -94 -84 -62 -34 -1 33 62 84 97 102 97 88 76 65 58 60 64 76 86 94 98 91 76 50 20 -15 -48 -76 -97 -103 -105 -96 -84 -70 -60 -56 -59 -67 -77 -91 -97 -97 -86 -67 -35 -1 33 65 93 105 109 101 90 75 61 55 53 61 72 86 96 100 97 80 53 16 -21 -57 -87 -105 -111 -109 -97 -81 -62 -52 -48 -54 -65 -81 -96 -103 -101 -88 -65 -28 8 48 79 104 115 112 101 83 65 50 45 46 59 76 93 106 107 97 76 41 2 -40 -78 -99 -114 -114 -105 -88 -67 -52 -43 -44 -55 -73 -91 -106 -110 -105 -83 -52 -11 30 70 99 114 117 107 89 68 51 42 44 53 70 91 108 115 110 89 60 20 -25 -64 -96 -113 -115 -109 -93 -69 -52 -42 -43 -53 -69 -90 -107 -116 -113 -96 -65 -26 18 59 89 110 115 108 93 70 53 42 39 52 69 88 107 119 114 100 71 30 -12 -54 -85 -107 -112 -107 -90 -71 -53 -44 -43 -52 -69 -88 -107 -116 -114 -99 -71 -36 9 49 81 101 110 104 89 74 58 47 46 53 68 89 104 114 114 98 72 37 -4 -45 -74 -95 -106 -100 -90 -74 -59 -49 -48 -56 -69 -88 -101 -114 -111 -99 -73 -39 1 37 69 93 100 100 90 77 63 55 51 58 71 86 101 107 109 96 75 40 3 -30 -61 -86 -99 -99 -91 -79 -66 -57 -55 -60 -69 -83 -97 -105 -104 -94 -73 -43 -7 28 59 81 94 96 92 83 70 62 58 61 67 82 94 101 102 91 73 45 12 -22 -53 -78 -93 -100 -95 -88 -75 -63 -61 -62 -68 -78 -89 -98 -99 -91 -74 -49 -15 20 49 76 93 99 97 91 78 68 62 59 66 74 87 95 99 92 76 52 18 -15 -51 -77 -93 -102 -103 -92 -81 -68 -60 -57 -62 -70 -84 -94 -98 -95 -77 -52 -19 16 50 81 100 107 104 94 81 68 58 54 60 69 82 92 99 95 81 54 20 -18 -55 -86 -104 -111 -107 -96 -79 -63 -54 -51 -57 -69 -84 -96 -105 -99 -83 -55 -16 23 60 90 108 116 109 94 74 59 49 47 55 70 86 100 106 103 82 49 10 -31 -67 -96 -115 -117 -106 -88 -69 -53 -42 -47 -56 -74 -93 -104 -111 -101 -78 -44 -2 42 81 105 116 113 102 83 64 45 40 45 59 81 99 111 112 99 71 34 -10 -53 -87 -109 -118 -111 -95 -75 -57 -41 -39 -52 -68 -89 -107 -115 -111 -93 -61 -19 25 66 97 112 116 104 87 67 47 41 42 56 75 97 113 117 106 85 50 3 -39 -76 -101 -113 -109 -97 -78 -60 -47 -42 -48 -66 -85 -105 -115 -114 -100 -73 -32 10 51 84 105 112 102 89 70 54 44 46 57 75 94 111 116 109 89 56 19 -23 -64 -90 -104 -106 -97 -81 -63 -51 -47 -51 -66 -83 -100 -112 -111 -103 -78 -41 -2 37 71 92 101 102 90 75 60 52 50 58 72 91 104 111 106 89 62 28 -12 -47 -77 -93 -99 -94 -84 -72 -60 -54 -55 -66 -80 -93 -104 -107 -100 -79 -47 -13 24 58 81 92 98 92 80 70 60 59 62 71 83 98 103 102 90 66 36 1 -35 -64 -86 -96 -97 -92 -80 -69 -62 -61 -64 -74 -87 -97 -100 -96 -81 -55 -23 12 43 71 89 98 96 89 78 67 61 61 66 75 88 96 98 89 73 47 11 -24 -56 -80 -96 -101 -99 -90 -76 -65 -58 -61 -67 -78 -89 -98 -96 -86 -64 -34 2 38 70 91 108 107 96 85 69 59 57 57 68 82 91 100 94 80 55 19 -18 -54 -85 -104 -108 -104 -91 -74 -63 -53 -52 -61 -74 -89 -99 -101 -90 -68 -38 1 41 76 100 114 112 99 81 65 54 49 52 65 82 96 104 101 86 56 17 -25 -65 -95 -111 -115 -108 -88 -72 -54 -44 -46 -56 -76 -94 -106 -108 -97 -70 -33 12 53 88 110 117 112 94 74 56 44 44 52 71 89 107 114 105 80 46 3 -40 -81 -105 -117 -115 -98 -80 -57 -43 -42 -50 -67 -87 -105 -114 -111 -91 -60 -16 27 71 99 114 116 103 81 62 48 40 45 61 85 103 115 117 97 68 26 -19 -61 -92 -113 -113 -104 -84 -65 -48 -43 -47 -59 -78 -102 -115 -117 -104 -75 -36 8 48 83 108 113 103 87 68 50 42 44 57 79 98 113 117 106 82 45 3 -41 -76 -98 -108 -105 -92 -71 -55 -47 -48 -58 -75 -94 -109 -115 -108 -85 -52 -12 30 69 91 103 102 91 75 60 49 50 59 73 93 105 113 107 89 57 18 -20 -58 -82 -97 -100 -92 -79 -65 -55 -53 -59 -71 -88 -102 -110 -105 -90 -65 -28 10 46 77 92 99 93 83 71 61 56 60 71 85 95 103 102 90 68 35 -2 -37 -68 -86 -97 -96 -90 -77 -67 -60 -59 -68 -78 -92 -98 -101 -92 -71 -42 -9 27 58 83 95 98 93 81 71 63 59 64 75 84 96 101 92 75 50 16 -20 -52 -79 -94 -100 -98 -86 -74 -64 -60 -61 -69 -82 -92 -97 -94 -79 -55 -24 13 47 77 97 104 101 91 79 66 57 59 64 76 89 97 96 85 63 31 -9 -44 -75 -99 -108 -106 -96 -78 -64 -54 -52 -59 -73 -86 -97 -100 -90 -69 -35 4 44 78 100 112 111 97 80 62 52 50 56 71 87 100 104 93 73 41 -4 -45 -80 -105 -115 -111 -95 -77 -60 -48 -46 -54 -71 -90 -104 -105 -98 -74 -38 3 47 83 106 116 112 95 73 55 45 44 55 74 91 107 111 100 76 38 -9 -53 -86 -109 -117 -109 -93 -72 -53 -41 -42 -57 -77 -95 -112 -113 -102 -74 -34 13 57 91 112 116 107 88 66 48 40 44 59 80 99 115 116 100 67 28 -19 -62 -95 -111 -115 -103 -83 -61 -45 -39 -46 -63 -85 -105 -116 -115 -93 -62 -22 27 68 96 112 111 97 78 56 46 40 50 70 89 110 118 112 88 55 10 -33 -71 -100 -110 -107 -90 -71 -56 -45 -49 -56 -75 -97 -111 -116 -107 -82 -45 -2 40 74 98 106 101 87 70 55 49 50 62 80 98 114 111 100 74 36 -6 -44 -77 -96 -102 -97 -83 -67 -55 -50 -56 -68 -87 -101 -111 -108 -94 -64 -29 13 47 77 95 101 93 81 67 56 53 63 71 87 101 107 102 85 58 24 -17 -53 -80 -94 -96 -92 -81 -68 -60 -58 -63 -74 -88 -100 -103 -98 -78 -51 -17 24 54 81 94 98 93 80 70 63 59 66 75 87 97 100 92 73 45 10 -26 -58 -83 -97 -101 -94 -84 -71 -62 -60 -64 -75 -89 -95 -97 -90 -69 -41 -5 33 66 90 102 102 95 82 68 60 59 65 74 87 96 97 88 64 33 -5 -42 -74 -96 -106 -103 -96 -81 -65 -56 -56 -63 -76 -90 -99 -98 -84 -58 -24 16 55 85 103 109 104 90 73 59 52 53 64 80 94 101 97 81 51 10 -31 -68 -97 -111 -113 -100 -82 -63 -51 -47 -54 -69 -87 -100 -107 -96 -75 -38 5 48 86 108 116 109 92 73 54 46 47 57 75 95 109 107 94 62 20 -25 -67 -98 -116 -117 -102 -82 -61 -46 -40 -51 -68 -89 -104 -115 -106 -84 -44 1 46 86 109 117 110 91 69 51 40 46 59 79 98 115 113 98 65 21 -26 -70 -101 -114 -112 -98 -79 -57 -43 -41 -53 -70 -93 -110 -119 -108 -83 -41 5 48 85 108 114 106 85 65 48 41 47 61 84 104 116 115 93 60 17 -27 -68 -97 -111 -107 -94 -75 -54 -44 -46 -57 -75 -97 -113 -118 -104 -75 -37 7 50 85 102 105 97 82 65 49 47 53 70 89 106 115 110 88 53 12 -32 -66 -91 -102 -101 -87 -73 -56 -48 -52 -65 -83 -100 -109 -110 -96 -66 -31 9 49 79 96 101 92 79 65 55 53 62 76 90 104 107 99 77 49 8 -31 -63 -87 -97 -94 -87 -74 -61 -57 -59 -71 -85 -95 -103 -101 -86 -60 -25 12 47 76 93 97 92 82 69 61 59 65 75 88 99 101 90 73 43 6 -31 -64 -84 -99 -96 -90 -77 -67 -60 -60 -69 -79 -92 -99 -95 -82 -57 -24 15 49 77 95 103 98 85 72 62 61 61 73 86 95 98 89 70 39 1 -34 -69 -91 -104 -104 -93 -80 -66 -57 -56 -63 -77 -91 -97 -96 -82 -53 -16 22 61 91 108 108 99 85 69 56 53 58 70 86 97 99 91 68 34 -10 -51 -83 -106 -114 -104 -91 -72 -54 -50 -51 -65 -81 -96 -103 -100 -78 -44 -1 41 80 105 113 109 94 74 56 45 48 60 79 96 106 106 87 55 11 -33 -74 -104 -117 -113 -98 -75 -58 -46 -43 -55 -74 -95 -110 -111 -97 -65 -21 27 70 100 117 115 100 78 57 42 43 54 72 94 109 113 100 70 27 -20 -64 -99 -114 -113 -100 -78 -58 -43 -41 -52 -71 -95 -111 -119 -103 -78 -33 14 60 93 113 113 100 78 56 45 42 51 71 94 109 117 105 80 37 -10 -54 -88 -108 -109 -101 -79 -60 -45 -44 -52 -72 -93 -111 -117 -107 -83 -41 3 49 84 105 108 100 80 61 47 47 54 72 92 111 116 105 82 43 0 -43 -77 -99 -105 -96 -81 -63 -52 -48 -55 -70 -91 -106 -114 -105 -80 -46 -3 38 72 94 102 96 83 69 54 52 57 75 91 104 109 103 81 48 7 -33 -65 -90 -98 -97 -84 -69 -60 -54 -58 -71 -85 -101 -106 -100 -83 -50 -14 26 61 85 97 96 86 75 63 59 62 71 84 97 101 98 83 52 17 -22 -56 -82 -96 -97 -93 -81 -67 -61 -63 -68 -80 -93 -97 -96 -81 -56 -22 17 51 78 95 101 96 82 72 62 60 66 75 89 96 96 86 60 24 -14 -48 -79 -99 -103 -99 -86 -72 -62 -58 -62 -71 -85 -96 -95 -85 -63 -29 10 49 82 101 108 101 88 73 59 54 61 70 84 96 100 90 65 32 -11 -50 -86 -106 -112 -103 -88 -71 -56 -50 -54 -68 -84 -98 -101 -94 -70 -31 12 55 89 109 112 105 85 66 51 47 51 70 90 104 106 95 69 28 -18 -61 -97 -113 -116 -102 -81 -61 -47 -43 -53 -73 -92 -108 -109 -96 -64 -21 26 70 101 114 115 98 75 56 45 42 57 77 97 111 112 93 58 13 -35 -77 -105 -117 -111 -92 -69 -49 -41 -44 -60 -83 -103 -116 -112 -90 -51 -3 45 86 111 115 106 87 62 45 40 49 66 90 108 116 108 80 39 -9 -55 -91 -109 -112 -99 -78 -56 -44 -44 -55 -76 -97 -112 -118 -103 -71 -29 21 63 95 110 106 90 72 52 44 46 61 82 102 115 114 94 61 15 -31 -70 -97 -108 -102 -87 -66 -51 -47 -53 -68 -90 -106 -114 -110 -85 -47 -4 38 73 95 103 96 81 64 53 51 59 74 93 108 112 101 74 36 -3 -44 -78 -94 -98 -93 -78 -63 -55 -56 -62 -81 -97 -107 -106 -93 -65 -27 12 51 78 94 97 89 79 66 55 61 69 82 95 105 99 83 54 17 -23 -57 -82 -96 -96 -88 -76 -66 -58 -62 -72 -83 -96 -99 -93 -77 -46 -9 29 63 86 97 99 90 75 66 60 64 69 85 95 99 91 70 41 1 -35 -70 -94 -102 -101 -89 -75 -65 -57 -62 -72 -84 -94 -97 -89 -64 -31 7 46 79 101 105 101 89 73 59 57 60 73 88 98 99 86 59 21 -22 -60 -89 -107 -109 -100 -83 -64 -55 -52 -61 -74 -91 -102 -98 -80 -49 -6 37 78 103 113 107 94 75 56 47 50 64 83 98 104 98 72 34 -12 -57 -91 -111 -117 -102 -84 -63 -47 -44 -54 -72 -94 -108 -107 -91 -58 -15 34 78 104 116 111 95 73 51 44 46 62 83 103 110 105 80 37 -9 -58 -94 -115 -116 -104 -81 -57 -42 -42 -54 -74 -95 -113 -113 -96 -62 -13 36 78 106 118 109 91 64 47 39 47 65 89 110 116 107 80 38 -14 -58 -96 -113 -111 -97 -74 -54 -43 -42 -58 -80 -104 -115 -116 -95 -58 -8 39 78 106 111 102 83 61 47 43 51 73 94 111 118 104 75 30 -17 -60 -92 -109 -107 -90 -71 -53 -46 -51 -65 -88 -106 -116 -109 -84 -51 -2 40 78 98 105 95 77 63 51 51 60 78 98 111 111 95 65 23 -20 -61 -87 -101 -99 -86 -69 -57 -51 -56 -72 -87 -103 -109 -100 -77 -40 0 40 73 93 98 92 80 65 57 58 67 82 95 104 103 85 57 20 -21 -58 -84 -96 -96 -88 -74 -62 -58 -62 -73 -85 -99 -101 -93 -71 -37 1 38 72 92 97 94 84 72 63 60 66 78 91 98 94 81 53 17 -21 -59 -85 -100 -101 -93 -78 -68 -61 -61 -71 -82 -94 -97 -89 -70 -35 5 43 75 97 103 100 87 73 59 56 61 73 90 97 95 80 52 12 -29 -65 -94 -109 -107 -94 -77 -61 -53 -55 -67 -83 -96 -100 -90 -66 -30 16 56 92 108 110 100 81 64 51 49 58 76 94 103 98 77 45 -1 -46 -85 -109 -115 -106 -88 -65 -50 -47 -55 -72 -90 -105 -107 -90 -56 -13 36 79 106 116 111 93 68 49 43 50 67 88 107 112 98 67 23 -26 -73 -104 -118 -113 -94 -71 -52 -42 -46 -64 -85 -105 -113 -102 -76 -33 15 63 99 116 113 95 73 51 40 44 60 84 106 115 110 84 41 -9 -58 -94 -112 -111 -97 -76 -53 -42 -44 -58 -83 -106 -117 -114 -90 -50 1 50 86 109 111 98 76 54 42 42 60 81 105 116 113 92 54 5 -42 -81 -106 -108 -98 -78 -57 -44 -46 -59 -80 -102 -116 -115 -94 -59 -13 34 74 101 106 98 80 62 50 48 58 79 99 111 111 95 62 18 -25 -66 -93 -101 -97 -83 -65 -52 -52 -61 -77 -95 -109 -110 -96 -65 -25 19 59 86 100 98 84 72 59 53 61 74 92 105 106 95 69 33 -9 -50 -80 -96 -97 -88 -76 -63 -57 -59 -74 -88 -100 -104 -96 -70 -37 3 41 74 91 98 92 79 69 59 62 72 82 93 99 96 75 44 6 -34 -69 -89 -98 -95 -85 -72 -64 -59 -66 -77 -90 -98 -97 -80 -49 -11 28 65 89 104 102 91 74 63 58 61 73 84 96 95 83 57 18 -24 -63 -91 -106 -105 -94 -78 -62 -56 -56 -68 -85 -96 -98 -87 -61 -21 21 64 94 110 109 96 78 58 52 52 66 84 98 102 91 64 25 -21 -65 -98 -112 -112 -97 -78 -57 -47 -49 -65 -85 -101 -105 -96 -68 -25 22 68 99 115 113 96 74 54 44 50 67 86 103 110 99 66 23 -26 -70 -103 -119 -112 -94 -69 -51 -41 -47 -65 -89 -107 -113 -99 -65 -18 29 77 108 117 110 89 65 46 41 49 69 92 111 116 98 63 15 -37 -83 -107 -114 -106 -84 -61 -45 -42 -52 -73 -98 -113 -113 -96 -57 -9 42 84 107 114 102 80 55 43 41 56 81 102 116 113 91 51 0 -48 -87 -107 -109 -95 -75 -52 -43 -46 -62 -85 -105 -117 -111 -85 -42 6 54 88 105 106 88 70 53 46 50 68 90 108 114 104 76 35 -15 -55 -88 -101 -102 -88 -70 -56 -50 -56 -73 -93 -107 -112 -99 -69 -27 19 57 89 101 99 84 67 57 52 62 77 94 107 108 92 61 21 -20 -59 -86 -97 -98 -85 -71 -61 -57 -63 -80 -94 -105 -103 -85 -54 -16 25 63 87 96 94 86 71 62 59 65 78 94 101 98 82 51 13 -29 -64 -89 -99 -96 -86 -71 -63 -60 -68 -78 -91 -99 -94 -78 -45 -8 32 69 91 100 97 88 72 62 57 64 80 88 95 91 74 42 2 -38 -75 -98 -106 -101 -86 -71 -58 -55 -63 -77 -92 -99 -94 -73 -38 5 47 85 102 109 99 83 66 54 51 64 78 94 103 92 68 32 -14 -60 -92 -110 -112 -98 -79 -59 -49 -52 -68 -83 -101 -104 -92 -64 -20 29 72 103 117 110 92 69 52 47 51 70 91 106 107 87 53 4 -45 -86 -111 -117 -105 -81 -60 -46 -44 -56 -78 -100 -111 -105 -80 -39 14 63 98 116 112 97 72 51 39 47 66 87 109 114 100 68 20 -31 -79 -108 -117 -107 -84 -60 -42 -41 -53 -75 -100 -116 -114 -93 -48 1 51 91 112 113 98 73 51 40 45 64 88 108 118 105 77 29 -23 -67 -101 -112 -105 -88 -64 -46 -42 -54 -75 -100 -114 -115 -95 -58 -6 42 84 104 109 97 75 55 44 49 64 88 107 116 106 78 35 -13 -58 -91 -105 -103 -86 -66 -50 -48 -57 -73 -97 -110 -111 -94 -60 -16 31 70 94 100 92 77 62 52 55 66 86 101 109 101 79 43 -1 -46 -79 -94 -99 -88 -72 -62 -54 -60 -74 -89 -103 -105 -90 -64 -26 18 57 86 95 94 86 71 60 59 66 79 94 100 98 79 47 9 -33 -66 -90 -98 -94 -84 -70 -61 -60 -71 -83 -97 -100 -89 -69 -34 6 46 79 96 101 92 77 67 61 63 72 86 96 97 82 57 20 -22 -60 -89 -102 -102 -90 -73 -61 -54 -62 -76 -89 -98 -94 -76 -43 -2 40 76 101 108 99 84 68 55 57 64 81 93 100 91 65 26 -21 -62 -95 -111 -107 -95 -77 -56 -52 -54 -70 -89 -101 -100 -83 -49 -2 45 85 108 113 102 80 62 48 49 61 81 99 107 96 69 22 -27 -72 -104 -116 -109 -90 -67 -46 -42 -52 -70 -93 -109 -108 -86 -46 6 55 96 114 115 98 75 51 42 48 64 87 108 112 99 64 15 -39 -83 -110 -119 -106 -81 -57 -43 -41 -56 -83 -105 -116 -107 -79 -32 20 69 103 115 109 87 61 43 42 53 75 100 116 114 92 50 -3 -52 -90 -113 -111 -93 -70 -49 -43 -49 -69 -94 -113 -116 -101 -63 -15 39 80 105 111 98 77 55 45 47 63 88 108 115 105 77 30 -19 -65 -94 -107 -99 -83 -64 -47 -48 -61 -80 -102 -112 -110 -84 -45 3 49 84 101 101 87 69 54 50 58 76 96 109 109 92 58 14 -33 -71 -94 -99 -92 -79 -62 -55 -58 -73 -87 -103 -105 -97 -67 -29 16 57 85 96 94 85 69 57 60 65 82 97 105 98 77 42 1 -38 -74 -93 -98 -91 -77 -64 -61 -64 -73 -88 -98 -98 -84 -56 -17 24 64 90 100 97 87 71 63 60 69 80 94 98 90 67 32 -11 -50 -81 -99 -102 -93 -77 -62 -59 -62 -74 -89 -97 -95 -78 -46 -6 37 76 98 105 100 85 68 58 56 65 82 94 99 86 58 18 -27 -68 -99 -108 -103 -89 -68 -57 -51 -60 -76 -94 -102 -97 -71 -30 17 63 96 113 112 93 73 55 49 55 73 90 104 102 81 44 -6 -57 -94 -115 -114 -99 -77 -55 -46 -50 -67 -90 -106 -109 -88 -51 -1 50 89 114 115 99 77 55 41 48 63 89 105 110 97 60 10 -45 -88 -113 -115 -103 -77 -54 -42 -46 -62 -86 -110 -114 -102 -65 -15 39 84 111 116 104 78 54 41 43 62 88 109 117 106 68 20 -34 -78 -106 -116 -101 -75 -52 -41 -44 -62 -87 -109 -118 -106 -73 -24 29 72 107 114 101 79 56 43 45 64 86 109 116 105 74 27 -25 -70 -99 -108 -100 -79 -56 -46 -48 -62 -85 -107 -116 -109 -77 -33 18 65 91 104 98 81 61 51 51 63 85 105 112 105 76 35 -15 -57 -88 -100 -97 -81 -65 -57 -53 -66 -83 -103 -110 -100 -77 -38 8 50 82 97 96 85 71 57 57 66 82 98 103 101 77 42 -1 -44 -77 -95 -97 -88 -73 -63 -61 -66 -78 -93 -104 -97 -78 -44 -5 38 72 92 99 92 80 64 60 63 74 89 98 95 81 49 9 -33 -68 -93 -100 -94 -83 -67 -61 -61 -70 -87 -97 -97 -83 -51 -14 30 68 92 104 99 86 70 59 59 67 81 93 97 87 56 18 -28 -67 -96 -110 -103 -86 -67 -56 -54 -65 -78 -96 -101 -90 -62 -22 27 71 100 112 106 89 65 52 49 61 80 95 104 93 62 19 -29 -75 -105 -116 -105 -86 -63 -49 -47 -60 -79 -99 -108 -96 -65 -19 34 78 109 117 105 82 58 46 46 60 84 104 112 99 64 13 -39 -85 -113 -117 -103 -79 -54 -42 -45 -63 -88 -106 -113 -96 -59 -8 46 89 114 116 98 73 50 40 47 68 93 113 113 95 54 -1 -51 -93 -115 -113 -93 -66 -47 -42 -52 -73 -99 -115 -114 -92 -45 9 61 96 114 108 85 62 46 43 56 80 105 117 109 82 37 -16 -65 -98 -109 -102 -81 -61 -46 -47 -62 -86 -108 -118 -104 -74 -26 25 70 97 107 98 77 57 48 51 68 91 109 113 98 64 19 -29 -71 -97 -102 -92 -75 -58 -51 -56 -72 -94 -109 -110 -93 -57 -11 35 71 92 100 89 74 60 55 61 77 94 106 104 82 50 8 -38 -74 -93 -98 -89 -76 -62 -58 -67 -77 -95 -101 -98 -79 -45 0 42 76 94 98 88 75 64 61 63 77 93 99 93 74 43 -4 -45 -76 -96 -99 -89 -74 -65 -60 -65 -77 -91 -98 -91 -72 -35 8 51 83 102 102 93 76 63 59 64 76 89 98 91 70 29 -15 -59 -89 -106 -103 -93 -73 -58 -55 -63 -78 -94 -99 -90 -64 -22 23 65 96 109 107 87 66 54 52 63 79 97 102 90 60 14 -37 -80 -108 -113 -102 -80 -60 -48 -50 -64 -87 -102 -105 -86 -47 1 52 93 112 113 97 73 53 44 51 72 94 110 105 82 35 -18 -68 -103 -119 -110 -88 -64 -44 -43 -58 -81 -102 -115 -103 -69 -19 35 83 110 116 102 75 51 40 47 65 92 113 114 93 53 -1 -55 -96 -118 -111 -90 -65 -45 -41 -54 -76 -103 -117 -110 -81 -33 20 73 103 115 102 80 55 43 46 65 86 109 119 103 64 11 -40 -83 -107 -110 -94 -68 -50 -43 -52 -74 -100 -116 -113 -87 -42 8 59 95 106 102 83 60 48 48 64 84 107 114 104 72 25 -26 -69 -98 -102 -93 -75 -57 -49 -56 -74 -96 -111 -110 -89 -52 -6 43 78 96 99 87 69 56 53 64 81 100 107 101 74 35 -11 -53 -83 -97 -94 -82 -68 -57 -58 -71 -88 -102 -104 -92 -63 -19 25 64 91 98 92 80 66 58 64 76 90 101 98 80 47 5 -38 -74 -92 -101 -92 -77 -65 -62 -65 -78 -94 -98 -92 -70 -33 10 51 83 100 102 89 74 61 58 67 79 94 98 86 60 18 -26 -66 -93 -107 -101 -84 -70 -57 -59 -70 -84 -96 -97 -80 -45 -2 46 82 104 110 97 77 59 51 56 73 91 102 96 71 30 -20 -65 -100 -112 -106 -88 -65 -53 -50 -61 -81 -100 -103 -88 -58 -6 45 87 111 115 98 76 54 45 51 70 93 106 104 77 33 -20 -72 -106 -116 -106 -84 -60 -44 -46 -61 -85 -106 -111 -94 -57 -3 50 94 116 114 92 69 46 42 52 76 98 115 106 75 26 -29 -77 -109 -117 -104 -76 -52 -39 -45 -64 -91 -113 -114 -93 -49 5 60 98 115 108 85 62 44 42 60 85 107 116 105 70 19 -37 -82 -106 -111 -92 -68 -49 -40 -52 -76 -102 -115 -113 -83 -39 17 66 99 110 101 79 56 45 51 69 93 112 115 97 58 5 -44 -84 -104 -103 -86 -67 -51 -50 -60 -84 -106 -112 -102 -74 -28 24 68 95 101 92 74 59 50 60 75 97 110 108 84 44 -3 -48 -82 -96 -97 -82 -67 -56 -55 -68 -86 -103 -107 -93 -60 -19 27 66 91 98 91 77 63 56 64 79 95 100 97 74 37 -7 -49 -82 -95 -95 -87 -72 -61 -60 -70 -84 -96 -97 -84 -55 -15 29 67 92 100 96 80 68 60 63 76 89 96 92 71 34 -9 -54 -86 -102 -102 -89 -71 -61 -58 -67 -82 -97 -97 -82 -52 -9 39 77 101 105 96 76 62 53 60 73 90 101 92 67 28 -23 -68 -98 -112 -104 -87 -65 -51 -53 -66 -86 -100 -101 -83 -43 7 55 95 112 110 92 68 49 47 58 79 100 107 94 58 8 -43 -90 -112 -116 -97 -74 -51 -44 -53 -74 -96 -110 -104 -73 -23 33 82 111 117 101 75 54 41 48 68 93 111 111 84 37 -20 -71 -105 -116 -105 -81 -55 -41 -45 -64 -89 -113 -114 -93 -48 8 62 101 117 107 86 59 41 44 62 88 112 117 100 59 4 -52 -93 -113 -107 -87 -63 -44 -40 -60 -85 -108 -116 -104 -67 -14 42 84 109 108 88 66 49 45 56 82 107 116 108 72 24 -30 -75 -101 -107 -93 -69 -52 -48 -56 -79 -102 -113 -107 -79 -35 18 64 93 103 94 75 58 51 57 76 95 109 108 86 41 -6 -53 -85 -98 -95 -79 -62 -54 -57 -72 -91 -108 -105 -87 -51 -5 41 76 95 96 84 70 60 60 69 87 102 103 89 59 15 -30 -67 -91 -98 -90 -77 -65 -60 -66 -79 -94 -101 -92 -67 -28 19 60 85 99 96 82 71 62 62 74 88 97 95 73 39 -7 -50 -82 -101 -100 -87 -72 -60 -58 -69 -83 -96 -96 -82 -47 -2 40 80 101 105 94 77 61 55 64 80 94 99 87 57 13 -37 -78 -102 -109 -97 -79 -60 -51 -57 -72 -93 -100 -94 -66 -22 32 76 103 114 101 80 59 49 53 71 93 105 100 71 28 -28 -76 -107 -116 -104 -80 -56 -44 -48 -68 -92 -107 -104 -77 -31 25 76 108 117 104 81 54 43 49 69 93 110 111 81 35 -21 -74 -109 -117 -105 -78 -52 -42 -46 -67 -96 -111 -109 -83 -35 24 73 107 118 102 78 52 42 47 69 97 117 111 85 36 -21 -74 -106 -114 -100 -74 -49 -40 -49 -72 -99 -116 -114 -86 -35 22 73 104 112 98 74 51 42 53 76 99 116 110 81 33 -22 -72 -99 -108 -95 -73 -52 -46 -54 -76 -101 -114 -108 -78 -31 22 68 97 105 92 71 53 50 59 78 102 113 105 76 32 -19 -64 -93 -102 -89 -74 -58 -52 -61 -80 -100 -109 -101 -73 -32 18 60 89 98 90 75 60 56 63 79 96 107 98 73 29 -15 -59 -84 -98 -94 -82 -64 -58 -63 -77 -93 -101 -95 -73 -34 13 53 84 99 94 83 68 62 62 75 88 98 94 71 37 -8 -52 -83 -99 -98 -87 -71 -60 -61 -72 -86 -98 -94 -74 -38 8 51 85 104 102 87 72 59 57 68 85 97 96 76 39 -7 -55 -92 -107 -105 -88 -68 -54 -53 -67 -85 -99 -97 -79 -40 10 60 95 111 106 85 65 52 52 67 86 100 101 79 38 -16 -65 -102 -115 -108 -86 -60 -48 -49 -66 -91 -104 -104 -79 -34 23 72 107 118 105 79 56 45 50 71 95 110 104 76 24 -31 -82 -110 -118 -100 -73 -49 -44 -52 -75 -100 -113 -104 -69 -16 42 91 113 115 96 66 46 42 55 82 107 116 103 62 6 -52 -95 -115 -109 -86 -60 -41 -44 -61 -90 -112 -115 -96 -52 6 62 98 113 102 79 54 43 48 68 95 116 114 88 40 -16 -68 -100 -110 -97 -73 -50 -45 -53 -77 -102 -115 -109 -79 -28 27 73 99 106 90 68 50 49 61 84 106 114 100 66 18 -36 -75 -99 -101 -84 -66 -51 -54 -67 -86 -106 -108 -93 -56 -8 41 78 99 96 82 65 52 59 72 90 106 105 86 47 0 -48 -78 -97 -95 -82 -67 -58 -60 -75 -91 -101 -99 -78 -41 7 49 81 97 94 81 67 59 65 75 91 100 95 70 33 -12 -55 -85 -101 -97 -82 -69 -60 -64 -77 -89 -98 -91 -67 -28 19 63 93 102 98 83 66 58 62 75 90 97 89 62 20 -27 -71 -99 -109 -98 -80 -63 -54 -61 -75 -94 -98 -86 -55 -10 40 83 107 111 96 71 57 51 61 79 97 103 85 48 -3 -55 -96 -112 -107 -88 -66 -49 -47 -66 -89 -103 -104 -82 -36 20 72 106 116 105 80 57 45 50 70 94 109 103 70 18 -39 -86 -113 -114 -97 -68 -45 -44 -57 -81 -103 -114 -96 -58 1 57 100 119 107 85 57 41 46 65 93 113 113 85 38 -24 -78 -109 -116 -100 -72 -49 -40 -51 -77 -103 -118 -105 -71 -14 45 90 112 110 86 61 42 43 62 89 113 115 96 49 -7 -63 -98 -110 -100 -76 -52 -42 -53 -74 -102 -116 -110 -78 -25 30 78 103 107 91 66 48 49 62 85 109 115 95 60 6 -47 -85 -105 -96 -79 -61 -49 -53 -73 -96 -112 -109 -84 -40 15 59 90 102 91 75 59 52 64 82 101 109 96 65 19 -31 -71 -94 -99 -86 -70 -59 -59 -70 -87 -103 -102 -86 -50 -2 43 79 96 94 84 68 58 62 75 89 99 94 74 35 -11 -55 -86 -97 -97 -81 -68 -61 -66 -77 -93 -98 -89 -62 -19 26 68 96 103 94 78 63 58 64 81 94 97 82 49 5 -43 -84 -102 -105 -90 -72 -59 -57 -68 -82 -98 -95 -74 -34 15 61 95 110 102 83 63 53 57 71 92 100 92 63 15 -38 -80 -108 -111 -96 -73 -52 -50 -61 -81 -98 -104 -86 -44 9 64 101 117 106 82 60 47 50 68 94 110 100 71 21 -38 -85 -113 -113 -95 -69 -46 -44 -58 -81 -104 -110 -92 -45 11 65 106 118 106 79 52 39 48 71 99 115 105 72 18 -43 -91 -115 -112 -90 -62 -44 -42 -62 -90 -113 -114 -91 -42 17 73 105 115 100 72 48 40 53 79 104 117 105 66 9 -47 -94 -111 -105 -84 -59 -43 -48 -72 -96 -116 -113 -86 -35 20 74 103 108 93 68 50 44 59 85 110 115 96 57 3 -51 -89 -107 -97 -79 -57 -49 -55 -77 -101 -112 -107 -75 -28 28 71 98 101 87 67 54 53 67 89 106 108 89 48 -1 -47 -84 -98 -94 -76 -61 -56 -63 -79 -98 -106 -97 -67 -24 26 67 94 98 87 73 60 60 69 86 101 100 81 45 -3 -47 -81 -97 -94 -83 -69 -60 -63 -77 -92 -100 -90 -64 -23 26 66 93 100 93 79 67 60 67 82 96 95 79 45 -1 -49 -85 -101 -100 -84 -69 -60 -59 -72 -89 -97 -91 -66 -20 29 74 100 109 97 75 59 55 61 79 97 99 81 41 -7 -59 -93 -111 -105 -86 -63 -51 -53 -73 -91 -103 -96 -60 -11 42 87 110 111 93 67 49 47 60 86 105 104 79 33 -24 -77 -110 -115 -99 -73 -51 -44 -55 -78 -100 -110 -95 -51 7 63 103 118 107 79 53 41 49 72 97 114 105 66 12 -48 -94 -117 -111 -86 -58 -41 -42 -66 -94 -114 -111 -84 -29 32 81 112 114 92 65 45 42 60 86 111 116 91 45 -14 -69 -106 -113 -97 -70 -48 -41 -57 -83 -107 -116 -100 -58 -1 56 96 109 101 75 54 43 54 78 102 116 107 69 17 -40 -84 -107 -103 -80 -59 -47 -52 -73 -98 -114 -108 -80 -34 24 71 98 102 87 67 53 51 68 90 108 109 87 46 -7 -59 -91 -100 -92 -73 -57 -54 -66 -83 -102 -108 -92 -56 -7 42 78 96 94 81 66 57 62 76 96 105 94 67 24 -26 -66 -91 -98 -89 -74 -63 -61 -72 -88 -98 -97 -75 -38 9 53 85 100 94 81 67 59 66 80 93 98 84 54 8 -41 -80 -99 -101 -89 -71 -59 -60 -71 -87 -98 -93 -66 -24 28 71 97 105 96 74 60 56 64 83 94 96 75 37 -14 -64 -99 -109 -100 -81 -61 -53 -59 -75 -95 -102 -88 -49 0 56 95 114 108 86 62 51 52 71 96 104 97 63 9 -48 -93 -115 -110 -89 -63 -45 -49 -68 -90 -108 -102 -70 -20 40 89 114 113 91 63 44 47 63 92 112 107 79 26 -32 -85 -113 -116 -93 -64 -45 -43 -61 -87 -110 -114 -87 -34 26 79 110 114 95 66 45 41 58 87 113 114 89 43 -19 -74 -108 -115 -97 -67 -44 -42 -59 -88 -110 -118 -95 -46 15 68 103 112 95 68 47 43 59 85 111 115 96 51 -8 -64 -97 -109 -94 -71 -50 -46 -61 -85 -107 -115 -97 -54 1 54 93 105 95 72 54 50 60 82 105 113 97 59 6 -46 -85 -99 -96 -76 -59 -53 -61 -80 -101 -108 -97 -63 -12 38 78 99 95 81 63 55 61 79 96 106 97 67 19 -28 -70 -92 -96 -84 -70 -57 -61 -74 -94 -101 -94 -68 -27 22 64 90 96 91 75 61 61 70 85 98 95 73 35 -12 -58 -89 -101 -94 -79 -64 -59 -65 -80 -92 -96 -78 -41 6 52 87 102 99 83 64 58 61 78 91 96 84 50 0 -50 -91 -107 -103 -84 -66 -51 -56 -73 -92 -101 -90 -54 -5 48 90 112 107 87 65 49 54 71 91 102 95 60 6 -48 -92 -113 -108 -87 -63 -48 -50 -69 -92 -106 -98 -63 -10 49 96 118 109 87 60 44 48 70 94 110 102 64 9 -51 -98 -118 -108 -84 -56 -42 -47 -71 -99 -114 -103 -66 -7 54 99 118 108 81 53 40 50 73 103 119 103 61 3 -56 -99 -118 -105 -74 -51 -40 -50 -77 -106 -117 -102 -60 0 59 101 111 100 72 50 43 55 82 108 119 100 55 -5 -61 -99 -110 -97 -70 -51 -43 -59 -85 -110 -116 -96 -50 7 61 97 106 92 71 51 50 63 88 107 111 91 46 -10 -58 -92 -103 -89 -70 -53 -52 -67 -88 -107 -109 -86 -44 12 60 92 98 90 72 57 56 72 90 104 103 83 39 -11 -58 -89 -96 -90 -73 -61 -57 -69 -87 -100 -99 -79 -40 11 56 87 99 92 75 63 61 70 85 98 97 75 39 -11 -56 -88 -99 -92 -77 -65 -60 -68 -82 -95 -96 -76 -40 11 56 90 102 96 80 63 58 65 80 96 95 76 40 -10 -58 -95 -108 -98 -81 -63 -54 -60 -80 -97 -99 -78 -39 15 64 99 111 100 77 59 51 60 80 98 102 80 35 -22 -73 -107 -113 -97 -74 -52 -48 -57 -84 -103 -104 -78 -28 30 81 111 112 95 67 48 47 64 89 107 105 74 20 -39 -91 -115 -113 -88 -61 -43 -46 -68 -95 -113 -104 -68 -9 52 99 118 108 80 53 41 49 76 104 116 100 60 -5 -64 -104 -116 -101 -73 -47 -39 -55 -84 -108 -115 -95 -46 16 73 107 113 95 66 44 43 63 90 114 115 84 32 -30 -79 -109 -108 -87 -60 -44 -48 -70 -97 -115 -110 -73 -18 41 86 107 100 79 57 46 56 80 103 116 101 62 7 -49 -88 -105 -95 -72 -54 -49 -59 -84 -107 -110 -91 -48 5 56 90 101 90 71 57 54 68 88 106 106 83 39 -13 -60 -90 -97 -87 -70 -58 -58 -72 -91 -105 -100 -73 -29 21 65 93 98 86 71 59 61 75 93 100 93 64 22 -27 -71 -95 -98 -87 -72 -61 -64 -76 -92 -99 -89 -59 -14 36 76 97 100 87 70 60 62 75 88 98 87 54 7 -44 -83 -104 -104 -85 -66 -55 -59 -74 -91 -99 -83 -47 3 54 93 108 101 80 60 53 61 78 97 98 78 39 -18 -69 -102 -114 -99 -75 -56 -50 -63 -83 -102 -100 -74 -25 35 84 112 110 91 65 48 47 68 92 107 99 63 8 -52 -100 -115 -109 -82 -56 -41 -51 -76 -101 -111 -95 -50 14 70 109 118 99 71 46 41 57 88 112 112 82 28 -35 -87 -116 -112 -87 -58 -41 -46 -69 -101 -116 -106 -67 -5 55 101 115 104 76 48 42 54 84 109 118 95 44 -17 -75 -108 -110 -91 -61 -44 -45 -67 -93 -115 -110 -78 -21 39 85 107 102 78 58 45 56 79 104 115 100 58 0 -54 -93 -105 -94 -69 -50 -49 -65 -88 -110 -111 -85 -37 18 69 97 100 84 66 53 56 76 96 110 104 69 16 -35 -78 -96 -94 -78 -64 -56 -64 -82 -99 -105 -86 -53 -1 50 84 100 92 78 62 58 68 85 100 99 78 36 -16 -60 -89 -94 -91 -74 -64 -61 -73 -88 -98 -92 -63 -20 28 70 95 99 88 70 60 61 76 90 97 86 54 6 -46 -84 -103 -100 -85 -64 -57 -62 -79 -94 -98 -79 -39 11 63 97 108 98 79 59 53 63 83 97 96 70 24 -33 -80 -107 -109 -93 -68 -53 -52 -69 -91 -104 -92 -54 -1 56 98 114 103 81 56 47 56 79 100 103 83 35 -25 -79 -112 -116 -95 -64 -45 -45 -68 -92 -109 -103 -65 -8 53 97 119 107 77 53 41 53 81 106 113 90 41 -23 -80 -112 -114 -90 -64 -42 -47 -68 -95 -116 -106 -68 -9 53 100 116 106 75 48 41 56 85 111 115 91 40 -24 -79 -111 -112 -88 -60 -43 -47 -71 -100 -119 -106 -68 -8 53 96 111 97 72 49 44 59 88 111 115 88 36 -24 -74 -103 -103 -85 -58 -46 -53 -76 -103 -115 -100 -66 -7 49 89 103 93 72 53 53 66 89 107 107 83 35 -20 -69 -96 -98 -84 -65 -55 -60 -78 -98 -107 -95 -59 -9 42 81 97 93 77 60 58 69 86 101 100 78 36 -12 -61 -89 -98 -88 -73 -59 -63 -74 -91 -100 -92 -61 -14 36 74 96 97 84 67 61 64 81 95 96 78 43 -9 -56 -89 -103 -93 -77 -64 -59 -69 -85 -97 -91 -64 -20 32 77 102 105 89 67 58 60 75 91 97 83 46 -7 -58 -97 -111 -100 -76 -59 -50 -64 -84 -100 -97 -69 -20 38 85 111 109 89 63 48 54 73 96 102 89 46 -15 -69 -109 -115 -100 -70 -50 -49 -62 -88 -108 -102 -69 -12 50 98 117 107 80 54 41 53 80 104 110 87 36 -26 -84 -115 -113 -90 -61 -41 -43 -71 -99 -114 -102 -58 4 68 105 117 98 67 44 41 61 93 116 112 77 20 -45 -95 -113 -105 -77 -52 -40 -55 -83 -111 -117 -92 -40 23 79 109 108 84 58 43 48 74 105 117 103 60 0 -61 -98 -108 -93 -64 -48 -47 -66 -96 -114 -110 -75 -20 37 84 105 99 75 54 49 62 87 107 111 88 42 -16 -66 -96 -99 -87 -64 -53 -56 -78 -100 -111 -96 -58 -7 45 83 100 91 75 59 57 69 90 104 98 73 28 -25 -71 -97 -96 -85 -67 -58 -63 -81 -97 -102 -85 -47 2 51 86 100 92 76 63 60 70 88 99 91 63 18 -33 -75 -97 -99 -86 -68 -60 -64 -78 -94 -97 -77 -38 13 62 93 106 95 78 58 58 68 86 98 90 58 8 -48 -87 -107 -103 -83 -61 -54 -61 -79 -96 -98 -73 -28 29 80 109 110 91 66 51 53 72 94 103 88 46 -13 -68 -106 -113 -98 -70 -51 -47 -64 -89 -106 -98 -64 -4 57 102 116 105 75 52 44 60 84 108 108 78 22 -43 -94 -116 -110 -81 -55 -40 -54 -80 -106 -113 -89 -36 32 85 114 112 88 56 40 48 76 104 117 98 50 -16 -73 -110 -113 -91 -61 -42 -45 -71 -99 -118 -106 -63 -1 62 104 111 94 66 44 45 66 95 116 112 72 13 -50 -92 -108 -97 -69 -48 -46 -62 -90 -113 -111 -81 -27 33 84 104 100 75 54 47 60 86 108 113 88 39 -19 -70 -97 -101 -81 -61 -49 -58 -79 -103 -110 -92 -50 6 58 92 99 85 69 57 59 75 97 108 94 60 10 -43 -81 -98 -92 -75 -60 -59 -71 -89 -102 -97 -69 -23 27 71 97 95 83 67 58 65 80 95 98 79 38 -15 -61 -89 -100 -92 -74 -60 -63 -75 -89 -99 -84 -51 -2 51 85 103 98 81 64 58 66 85 97 92 61 14 -38 -81 -106 -102 -84 -64 -56 -62 -80 -96 -96 -74 -27 28 77 107 108 90 68 53 56 74 94 101 84 39 -19 -73 -108 -111 -95 -66 -51 -51 -69 -92 -106 -92 -51 13 67 108 113 97 69 50 46 67 92 110 99 59 -3 -62 -106 -116 -100 -70 -47 -45 -64 -92 -112 -104 -65 -6 57 106 118 100 71 44 42 59 92 114 110 72 11 -54 -102 -116 -102 -73 -47 -41 -62 -90 -113 -112 -77 -17 49 97 114 103 72 48 42 60 91 113 114 81 23 -41 -92 -109 -100 -73 -51 -43 -60 -89 -114 -114 -83 -26 35 84 107 98 75 52 48 61 86 111 113 85 33 -31 -78 -102 -97 -78 -57 -51 -63 -87 -106 -109 -86 -36 21 70 98 97 82 62 53 63 83 103 107 85 42 -17 -63 -91 -98 -85 -64 -56 -65 -82 -101 -105 -86 -47 5 53 88 96 88 72 61 61 77 95 101 89 52 3 -48 -83 -98 -92 -76 -64 -62 -72 -91 -99 -90 -58 -11 40 82 100 98 82 64 58 67 84 98 91 65 19 -36 -80 -103 -103 -83 -66 -55 -62 -80 -94 -96 -70 -24 33 79 105 106 88 65 52 56 78 95 101 76 31 -29 -80 -111 -108 -88 -64 -49 -55 -76 -98 -102 -82 -33 27 82 111 113 88 61 46 52 76 101 108 83 37 -27 -83 -113 -113 -87 -58 -44 -51 -76 -103 -111 -86 -33 30 88 116 110 85 54 40 51 78 107 112 90 34 -31 -89 -116 -110 -83 -53 -41 -52 -82 -110 -115 -86 -32 37 89 115 105 81 50 40 55 87 111 115 86 28 -39 -90 -111 -102 -75 -50 -41 -58 -88 -114 -114 -82 -25 40 87 110 100 74 49 46 64 90 112 109 77 22 -41 -88 -104 -97 -74 -52 -51 -64 -94 -110 -107 -74 -18 40 84 100 93 71 55 53 69 94 111 102 70 18 -38 -81 -98 -92 -73 -59 -55 -72 -91 -106 -100 -68 -17 36 77 94 94 77 62 58 71 90 101 96 64 17 -35 -75 -97 -94 -79 -64 -60 -71 -86 -99 -93 -66 -18 33 75 100 100 84 64 61 66 83 97 93 67 20 -33 -77 -101 -102 -84 -65 -57 -65 -81 -97 -94 -67 -20 36 82 106 103 85 63 54 63 80 96 96 71 17 -39 -87 -111 -105 -83 -60 -51 -60 -82 -101 -98 -69 -16 46 96 114 104 79 55 48 59 86 103 100 67 9 -53 -99 -115 -103 -74 -50 -44 -62 -89 -109 -102 -61 -1 63 107 118 100 69 44 44 67 96 112 101 56 -9 -72 -111 -115 -93 -62 -43 -47 -71 -102 -116 -96 -47 21 83 113 111 85 54 40 51 79 106 116 92 35 -31 -85 -113 -106 -77 -51 -42 -57 -88 -112 -114 -82 -24 42 90 109 98 72 48 44 62 94 114 111 72 12 -50 -94 -106 -92 -66 -49 -48 -70 -97 -114 -103 -63 -3 54 92 104 88 63 49 55 77 101 111 94 51 -7 -60 -90 -99 -87 -66 -57 -59 -81 -101 -107 -85 -43 11 61 91 98 82 68 57 65 83 101 100 81 35 -18 -65 -96 -97 -83 -67 -59 -66 -84 -98 -101 -72 -33 23 69 94 97 85 67 60 66 81 98 96 71 27 -28 -75 -100 -101 -85 -68 -59 -64 -81 -95 -95 -68 -17 36 82 104 102 84 64 56 65 84 99 92 62 10 -45 -92 -109 -101 -80 -58 -52 -65 -87 -100 -94 -56 -1 59 99 112 99 73 52 50 66 92 105 92 49 -13 -71 -107 -111 -94 -62 -45 -49 -73 -100 -110 -88 -35 29 86 114 111 83 54 43 55 82 109 110 79 20 -47 -98 -119 -107 -75 -47 -40 -61 -93 -114 -105 -66 -1 66 108 114 94 63 43 44 70 103 117 98 47 -18 -79 -112 -108 -84 -52 -39 -54 -83 -111 -115 -87 -28 38 91 111 102 75 48 42 64 96 115 110 70 9 -54 -97 -108 -91 -63 -47 -50 -73 -103 -115 -100 -53 9 66 98 103 84 61 47 58 82 106 111 85 35 -23 -75 -101 -97 -77 -57 -55 -67 -91 -108 -103 -72 -21 34 80 97 91 71 58 60 72 95 104 97 57 5 -47 -84 -99 -88 -72 -60 -61 -77 -96 -102 -85 -44 5 56 89 98 87 72 60 64 80 95 99 79 36 -18 -66 -94 -99 -87 -68 -61 -66 -80 -96 -94 -70 -23 31 77 101 102 84 64 55 65 82 99 91 61 9 -46 -89 -107 -103 -79 -59 -54 -67 -90 -102 -89 -50 7 64 104 110 93 68 52 52 74 95 105 83 34 -30 -83 -110 -109 -85 -59 -47 -56 -82 -104 -103 -71 -14 51 99 116 103 73 49 44 64 93 110 98 55 -11 -74 -111 -115 -92 -60 -42 -49 -76 -106 -113 -86 -32 39 94 117 107 75 46 42 61 91 115 110 66 4 -62 -106 -115 -92 -62 -41 -48 -75 -103 -116 -95 -43 24 84 112 105 78 51 42 57 88 114 112 76 15 -51 -95 -111 -95 -67 -46 -48 -74 -102 -117 -101 -52 11 70 103 104 82 56 46 58 86 111 112 80 25 -34 -81 -103 -96 -72 -53 -54 -71 -96 -110 -98 -60 -1 55 89 98 85 66 55 61 81 101 106 84 40 -18 -67 -94 -94 -81 -63 -56 -68 -88 -100 -98 -69 -17 35 77 98 94 75 64 60 73 92 100 89 53 2 -51 -88 -99 -91 -71 -61 -64 -75 -93 -95 -77 -36 18 68 96 102 89 67 58 65 81 96 93 65 18 -39 -83 -106 -100 -80 -61 -56 -67 -85 -99 -89 -51 6 62 101 109 95 69 51 53 75 96 101 78 30 -33 -87 -113 -107 -81 -57 -47 -58 -85 -102 -99 -62 -1 62 104 116 98 68 47 49 71 97 111 88 36 -31 -87 -115 -109 -81 -54 -42 -58 -89 -111 -106 -67 -3 62 107 115 94 64 40 47 73 104 115 92 37 -35 -90 -114 -107 -76 -49 -40 -61 -92 -116 -109 -66 2 65 108 114 88 57 41 49 79 110 116 91 32 -36 -88 -112 -101 -71 -48 -44 -66 -96 -116 -103 -63 3 63 103 105 85 58 47 59 82 108 113 83 30 -34 -83 -103 -95 -72 -54 -52 -72 -98 -110 -99 -56 2 58 93 100 85 62 51 61 84 103 104 77 28 -30 -74 -99 -93 -75 -59 -58 -74 -93 -104 -93 -54 -1 52 86 97 88 71 59 64 81 98 100 75 29 -23 -71 -93 -96 -82 -63 -60 -71 -88 -96 -89 -55 -4 47 87 102 95 73 60 62 73 90 96 76 33 -21 -73 -99 -104 -85 -66 -56 -63 -83 -97 -91 -60 -8 50 94 109 97 74 56 52 71 91 102 83 36 -25 -79 -109 -109 -85 -60 -48 -60 -85 -101 -100 -63 -3 58 103 113 98 68 46 48 72 99 107 86 31 -36 -91 -116 -106 -78 -51 -43 -62 -91 -111 -100 -57 9 72 112 114 88 59 40 52 81 107 113 79 17 -51 -103 -116 -99 -67 -43 -45 -70 -101 -116 -98 -43 27 86 114 106 77 48 40 60 94 114 109 66 -2 -67 -106 -111 -87 -56 -42 -55 -82 -113 -114 -83 -24 42 92 109 95 69 47 51 73 104 115 97 49 -17 -74 -104 -99 -77 -51 -48 -66 -94 -111 -106 -67 -9 53 93 103 86 63 51 58 83 105 108 80 31 -29 -75 -99 -93 -73 -57 -57 -74 -97 -107 -90 -51 5 57 91 97 84 68 59 68 85 99 98 69 20 -34 -78 -97 -93 -78 -62 -61 -75 -91 -100 -84 -43 12 61 91 102 85 68 58 65 81 97 91 64 13 -43 -85 -104 -97 -77 -60 -58 -74 -92 -97 -79 -36 22 74 104 105 84 65 54 64 83 99 93 56 1 -60 -99 -110 -96 -68 -51 -54 -75 -98 -102 -75 -22 42 92 114 103 76 52 50 64 92 106 91 43 -21 -80 -113 -112 -83 -55 -43 -58 -86 -109 -104 -61 3 69 111 115 91 60 41 53 79 109 110 79 16 -52 -102 -119 -98 -65 -44 -47 -72 -104 -116 -91 -37 36 93 115 104 72 46 41 66 99 116 100 52 -16 -78 -110 -105 -79 -49 -43 -60 -92 -116 -107 -68 0 64 103 109 86 55 43 57 88 112 112 80 17 -45 -91 -107 -91 -65 -46 -53 -78 -106 -112 -88 -34 31 81 103 96 72 53 53 72 100 111 96 49 -11 -65 -94 -98 -78 -59 -54 -66 -92 -108 -98 -63 -7 48 86 97 87 69 56 63 82 100 100 74 24 -29 -74 -97 -95 -76 -62 -63 -76 -95 -99 -84 -45 12 62 93 99 85 68 60 67 86 98 92 58 5 -48 -88 -101 -93 -74 -58 -62 -78 -94 -96 -71 -24 33 81 105 101 81 62 57 69 89 99 83 40 -18 -75 -105 -108 -88 -64 -51 -60 -83 -101 -94 -56 4 62 102 112 94 66 48 56 80 101 101 71 11 -53 -101 -114 -99 -68 -46 -50 -72 -99 -109 -82 -26 42 97 117 104 72 44 45 67 98 112 93 36 -32 -91 -117 -105 -76 -48 -42 -63 -96 -116 -103 -48 20 83 114 110 80 49 40 62 93 115 106 59 -11 -75 -112 -111 -81 -53 -41 -57 -90 -115 -110 -66 -1 66 104 109 84 57 42 56 87 112 112 75 13 -56 -98 -107 -90 -58 -44 -54 -83 -109 -111 -80 -21 43 91 103 91 64 51 55 81 106 110 84 30 -31 -80 -101 -93 -70 -55 -55 -76 -101 -109 -89 -41 18 69 98 97 77 57 58 73 93 107 92 48 -6 -60 -91 -98 -81 -64 -60 -70 -87 -102 -94 -63 -7 48 86 99 89 71 59 66 82 96 95 67 21 -35 -80 -103 -94 -78 -61 -63 -74 -91 -96 -76 -31 27 75 100 100 81 63 59 68 88 98 84 43 -15 -70 -104 -106 -87 -62 -52 -61 -86 -99 -90 -53 5 67 105 111 91 64 49 57 80 100 98 62 2 -62 -105 -115 -93 -64 -48 -53 -80 -103 -104 -70 -9 59 105 116 95 64 45 49 78 104 110 77 13 -54 -103 -118 -96 -65 -42 -49 -76 -107 -113 -81 -20 53 101 117 97 64 40 46 76 106 116 87 24 -46 -102 -116 -98 -63 -42 -47 -76 -108 -117 -87 -28 42 98 113 95 66 44 49 75 109 116 90 29 -41 -92 -109 -95 -66 -46 -51 -76 -108 -115 -89 -32 35 86 108 93 67 49 53 77 104 113 88 34 -29 -80 -101 -93 -70 -53 -55 -76 -100 -110 -89 -39 23 73 98 92 74 56 58 75 97 107 87 43 -15 -68 -96 -95 -76 -62 -59 -75 -95 -102 -88 -46 10 61 92 97 81 67 60 72 87 99 88 51 -3 -57 -91 -101 -86 -69 -61 -67 -85 -97 -90 -57 -4 53 92 102 92 73 59 63 79 96 94 61 10 -48 -91 -106 -96 -73 -56 -58 -76 -94 -97 -69 -14 46 95 111 99 71 55 55 73 95 100 73 19 -46 -97 -113 -99 -71 -50 -50 -74 -102 -105 -77 -18 49 101 116 102 70 47 48 75 102 110 79 18 -51 -102 -116 -98 -67 -44 -47 -75 -105 -112 -79 -17 54 106 119 97 61 42 48 77 107 112 79 15 -56 -106 -115 -92 -58 -41 -49 -82 -115 -112 -75 -12 59 105 114 90 58 40 54 85 114 112 73 8 -62 -105 -109 -85 -56 -44 -58 -88 -112 -110 -71 -3 62 101 106 82 56 46 60 92 111 108 64 0 -61 -99 -101 -81 -56 -51 -66 -93 -111 -103 -59 3 60 95 97 79 60 56 69 92 109 97 57 -2 -58 -92 -97 -81 -64 -57 -67 -91 -104 -93 -53 2 54 91 98 84 64 59 70 89 100 92 53 -2 -55 -88 -99 -87 -67 -62 -71 -85 -97 -90 -54 0 54 91 102 90 70 59 64 83 96 91 56 1 -54 -93 -107 -90 -70 -58 -62 -81 -97 -92 -56 0 58 99 108 93 67 52 60 82 98 93 56 -3 -63 -104 -110 -91 -62 -48 -58 -83 -105 -96 -56 8 70 110 112 88 58 46 58 86 109 96 51 -17 -80 -114 -110 -82 -53 -42 -60 -92 -113 -97 -45 27 88 117 107 76 46 43 67 100 115 95 38 -36 -93 -117 -103 -67 -44 -43 -72 -105 -115 -88 -26 46 99 116 95 62 42 49 80 112 117 80 16 -54 -101 -111 -89 -56 -42 -54 -87 -112 -111 -71 -6 64 103 105 82 52 44 60 93 116 106 60 -5 -67 -103 -102 -78 -53 -48 -67 -98 -114 -99 -52 14 72 98 96 76 55 54 73 99 109 91 41 -19 -73 -98 -93 -73 -58 -59 -79 -100 -105 -82 -36 26 73 96 93 73 61 60 79 98 100 76 28 -28 -75 -97 -93 -76 -63 -62 -78 -96 -95 -73 -24 32 79 99 95 77 59 61 77 94 94 70 19 -37 -83 -105 -95 -74 -58 -60 -76 -95 -95 -65 -15 47 92 108 95 69 55 57 79 97 94 65 6 -58 -100 -110 -95 -67 -51 -57 -81 -102 -96 -57 4 68 108 111 88 59 48 58 86 106 95 50 -19 -82 -114 -109 -80 -52 -46 -63 -96 -109 -92 -38 34 92 117 105 70 45 45 71 103 112 84 23 -49 -105 -116 -96 -61 -41 -49 -81 -111 -114 -73 -4 65 108 113 86 54 39 56 93 115 106 58 -15 -80 -111 -105 -75 -46 -44 -68 -101 -117 -99 -40 31 88 110 97 65 46 49 76 108 114 81 24 -46 -93 -106 -89 -61 -49 -59 -87 -112 -108 -69 -7 58 97 102 80 57 51 66 94 111 100 55 -10 -65 -96 -99 -75 -56 -56 -74 -97 -108 -89 -41 21 70 95 91 74 59 59 77 97 104 77 30 -28 -75 -97 -91 -74 -60 -64 -79 -99 -98 -69 -18 39 82 98 92 73 62 65 82 97 93 63 10 -46 -88 -104 -93 -68 -57 -62 -83 -98 -91 -52 3 61 98 105 90 66 56 66 85 99 86 46 -18 -75 -106 -106 -84 -60 -53 -66 -91 -102 -83 -32 33 88 111 103 75 51 49 72 98 103 73 16 -51 -103 -116 -95 -64 -45 -53 -80 -105 -102 -62 4 71 111 112 85 52 43 59 93 113 97 42 -29 -92 -119 -104 -71 -43 -46 -72 -104 -115 -84 -20 53 103 115 94 59 40 53 85 113 110 68 -4 -73 -111 -107 -78 -48 -42 -63 -97 -119 -100 -45 28 88 111 98 66 45 50 78 109 115 82 18 -52 -99 -108 -85 -59 -45 -60 -91 -115 -106 -63 5 66 102 102 75 52 50 71 101 113 92 40 -26 -78 -101 -91 -69 -54 -58 -82 -104 -106 -77 -20 40 86 97 88 66 55 66 87 104 97 60 3 -54 -89 -97 -85 -65 -60 -71 -93 -99 -86 -44 13 66 95 96 81 65 61 75 93 97 77 30 -28 -75 -99 -95 -76 -61 -61 -77 -94 -94 -65 -13 46 89 106 91 72 58 62 82 97 90 52 -5 -65 -100 -106 -89 -65 -52 -64 -87 -102 -85 -38 28 84 107 106 77 54 51 71 94 103 75 17 -52 -101 -115 -97 -66 -47 -55 -81 -106 -99 -58 10 75 113 112 81 53 43 63 94 112 92 35 -38 -97 -119 -100 -67 -43 -48 -76 -108 -113 -73 -3 69 109 112 84 50 41 59 97 115 100 46 -29 -90 -116 -99 -68 -43 -47 -76 -107 -115 -81 -15 58 104 112 86 53 43 59 93 116 104 53 -19 -81 -108 -100 -69 -46 -49 -76 -106 -115 -85 -23 44 92 106 84 58 48 60 90 112 103 60 -6 -65 -98 -98 -77 -55 -54 -75 -102 -110 -87 -33 31 81 99 90 68 55 63 85 105 101 67 11 -50 -89 -97 -85 -64 -58 -71 -94 -102 -90 -44 12 65 95 95 77 62 62 76 94 98 75 26 -32 -80 -100 -92 -74 -64 -65 -82 -97 -92 -59 -3 56 92 102 89 68 57 66 86 97 87 42 -20 -74 -104 -102 -80 -60 -57 -71 -94 -99 -73 -17 45 94 110 95 69 51 57 82 99 97 53 -11 -74 -109 -109 -82 -55 -47 -67 -93 -107 -84 -26 43 97 115 98 65 45 51 80 106 102 60 -9 -76 -115 -112 -81 -51 -43 -64 -98 -113 -92 -30 45 102 117 94 59 40 52 83 111 109 65 -9 -78 -113 -109 -75 -47 -44 -69 -103 -117 -92 -27 46 99 114 90 58 40 55 88 117 107 61 -11 -78 -109 -105 -71 -47 -48 -73 -106 -117 -86 -25 48 95 105 85 58 45 61 92 115 102 54 -11 -73 -103 -97 -75 -51 -54 -77 -106 -111 -81 -22 43 89 100 85 62 52 66 92 109 97 53 -10 -65 -97 -94 -78 -59 -60 -77 -98 -103 -76 -25 37 79 99 88 70 59 67 87 99 90 53 -4 -59 -92 -99 -84 -65 -61 -74 -92 -100 -74 -29 29 77 102 96 74 61 61 80 95 92 58 1 -57 -95 -105 -88 -65 -52 -65 -89 -98 -82 -35 28 81 109 101 77 57 56 76 96 98 65 3 -62 -106 -109 -90 -61 -49 -62 -87 -104 -88 -36 35 93 115 101 71 49 51 78 104 103 64 -5 -71 -114 -113 -82 -50 -43 -63 -97 -111 -87 -26 47 101 117 94 59 41 53 85 110 104 56 -18 -84 -115 -106 -73 -45 -45 -74 -106 -115 -81 -13 60 107 110 83 52 42 63 98 117 100 42 -33 -93 -112 -94 -61 -43 -53 -85 -113 -111 -64 3 71 108 103 74 49 49 74 105 114 86 26 -46 -90 -104 -84 -59 -48 -64 -92 -113 -100 -52 17 73 101 92 72 53 56 83 105 106 72 13 -48 -90 -99 -81 -61 -56 -71 -97 -106 -87 -38 21 71 96 92 72 58 66 85 103 97 63 7 -50 -88 -97 -86 -66 -60 -73 -91 -99 -81 -32 26 75 100 95 77 62 64 81 97 93 59 3 -56 -96 -103 -86 -65 -58 -68 -87 -98 -80 -28 32 86 105 98 73 56 60 78 98 93 55 -8 -70 -106 -108 -84 -57 -52 -70 -93 -101 -78 -18 48 100 114 94 63 46 57 86 105 95 45 -25 -88 -117 -106 -73 -46 -48 -76 -104 -106 -68 3 72 114 112 80 48 42 65 99 114 86 23 -52 -106 -117 -89 -55 -41 -55 -91 -115 -102 -45 32 92 116 99 65 41 50 83 112 111 66 -6 -73 -110 -107 -76 -47 -47 -73 -107 -116 -83 -15 55 102 107 80 53 46 66 99 116 97 39 -34 -89 -106 -89 -61 -46 -58 -89 -114 -105 -59 7 70 103 96 70 51 56 79 106 110 76 14 -50 -89 -99 -82 -62 -56 -74 -97 -107 -86 -36 26 77 96 91 69 57 64 87 104 94 56 -3 -59 -94 -96 -76 -62 -61 -77 -97 -97 -72 -19 39 86 98 88 69 59 68 86 97 83 39 -19 -72 -100 -98 -79 -62 -60 -77 -95 -95 -61 -3 57 98 105 89 67 54 66 87 101 77 24 -39 -91 -110 -96 -70 -53 -58 -82 -102 -92 -47 20 80 112 104 76 52 52 75 99 102 66 -1 -67 -111 -110 -83 -53 -45 -65 -96 -110 -83 -20 54 106 117 91 56 43 58 90 111 97 41 -37 -98 -116 -99 -62 -41 -52 -85 -112 -105 -55 19 87 116 103 68 42 48 78 111 114 70 -2 -73 -110 -106 -76 -45 -46 -71 -108 -116 -83 -16 60 106 108 80 50 44 67 102 116 94 31 -43 -93 -108 -87 -56 -47 -62 -96 -116 -99 -46 25 81 105 91 62 48 59 88 110 104 60 -6 -67 -97 -96 -70 -54 -56 -81 -103 -105 -72 -12 51 92 98 77 62 58 73 97 104 81 29 -33 -78 -97 -88 -68 -59 -68 -89 -100 -88 -45 14 67 97 96 77 62 62 81 95 93 60 3 -52 -92 -99 -84 -64 -61 -72 -91 -97 -72 -21 40 88 105 94 70 57 66 84 98 83 38 -26 -79 -106 -100 -76 -56 -58 -77 -98 -95 -53 9 72 105 106 81 55 51 73 96 102 68 4 -63 -108 -111 -85 -55 -47 -64 -95 -109 -81 -19 53 104 114 91 57 43 58 91 112 93 33 -43 -101 -118 -96 -59 -39 -56 -88 -114 -98 -45 31 95 117 97 61 44 51 84 114 105 57 -22 -86 -114 -100 -66 -42 -49 -82 -112 -112 -68 10 78 113 103 69 44 48 77 111 114 73 1 -70 -107 -102 -75 -48 -48 -77 -109 -112 -80 -15 57 101 102 77 54 49 73 105 113 85 24 -45 -91 -102 -83 -58 -51 -70 -100 -110 -88 -34 32 83 97 86 65 53 67 93 107 90 45 -18 -73 -98 -93 -70 -58 -65 -87 -101 -94 -54 5 62 94 96 79 61 63 78 95 96 63 9 -50 -89 -100 -85 -65 -61 -74 -92 -95 -74 -22 40 88 103 89 70 57 66 87 98 81 34 -29 -84 -106 -98 -74 -56 -61 -83 -99 -89 -46 18 79 110 103 76 53 54 76 100 96 56 -9 -76 -111 -107 -79 -52 -50 -73 -100 -103 -65 3 71 113 110 80 50 46 70 99 108 74 5 -66 -112 -111 -82 -51 -42 -68 -99 -113 -80 -12 63 111 114 84 49 41 64 102 116 86 19 -56 -107 -114 -83 -49 -40 -66 -100 -118 -90 -25 53 103 111 85 51 39 64 102 118 91 27 -48 -101 -110 -85 -55 -44 -65 -99 -118 -93 -34 43 94 105 86 57 48 65 97 115 95 37 -34 -88 -103 -86 -59 -50 -65 -95 -111 -95 -40 27 79 102 85 64 54 65 91 108 95 46 -18 -74 -97 -90 -69 -57 -65 -88 -106 -93 -51 11 67 94 93 75 60 64 84 99 93 57 -2 -58 -91 -98 -80 -63 -61 -78 -96 -94 -63 -6 54 94 100 85 64 61 74 93 96 70 14 -47 -92 -106 -90 -67 -56 -68 -88 -98 -77 -22 43 94 111 93 65 53 63 89 101 81 29 -40 -95 -112 -96 -66 -49 -60 -87 -105 -87 -32 39 96 116 95 63 47 57 86 109 92 36 -39 -98 -116 -96 -60 -44 -56 -88 -111 -95 -38 39 101 117 95 59 43 55 91 114 98 39 -39 -100 -115 -93 -57 -41 -55 -93 -116 -99 -36 41 100 114 91 55 41 59 96 119 99 36 -43 -97 -111 -89 -54 -42 -62 -99 -119 -96 -34 41 95 108 85 53 45 64 98 117 95 31 -39 -92 -105 -82 -59 -48 -67 -98 -113 -90 -33 38 87 100 84 58 52 70 98 108 87 32 -34 -85 -97 -85 -65 -55 -71 -96 -107 -86 -33 29 80 99 88 66 58 69 92 104 83 37 -26 -76 -96 -91 -72 -60 -68 -89 -99 -84 -38 25 74 100 95 74 60 63 86 97 84 44 -19 -73 -103 -98 -76 -58 -62 -81 -96 -87 -46 18 76 105 100 74 56 57 79 99 92 46 -20 -80 -109 -103 -74 -54 -55 -79 -101 -95 -47 21 84 113 104 71 48 52 81 103 98 48 -26 -90 -116 -103 -68 -46 -53 -84 -109 -99 -46 30 95 119 98 63 41 55 87 113 101 42 -34 -99 -118 -95 -60 -40 -57 -93 -116 -98 -37 43 100 115 89 53 41 62 97 115 95 29 -50 -102 -112 -84 -52 -44 -68 -103 -115 -88 -20 55 101 107 79 51 45 73 106 114 84 15 -58 -101 -103 -76 -51 -50 -78 -106 -110 -77 -7 61 98 100 74 54 56 79 106 107 68 4 -59 -96 -94 -73 -56 -59 -82 -106 -102 -64 0 60 95 95 77 57 60 83 102 98 60 1 -58 -94 -96 -77 -62 -62 -81 -97 -94 -57 3 57 92 97 79 65 65 79 96 91 55 -3 -61 -98 -102 -80 -62 -60 -77 -94 -92 -55 6 64 102 102 81 58 58 76 95 93 54 -9 -74 -107 -107 -78 -55 -56 -77 -100 -95 -53 16 80 112 102 73 49 53 80 103 97 48 -25 -87 -116 -102 -67 -46 -53 -84 -106 -96 -41 35 97 116 95 61 41 57 90 112 94 31 -47 -105 -115 -88 -53 -40 -63 -100 -114 -87 -19 58 112 113 81 48 44 68 105 114 78 5 -70 -111 -107 -72 -45 -48 -78 -112 -113 -68 7 78 112 99 66 44 53 85 114 107 58 -19 -83 -109 -94 -64 -44 -58 -92 -114 -100 -44 29 86 104 86 61 47 66 97 112 92 32 -37 -88 -101 -82 -59 -54 -74 -100 -107 -83 -23 43 88 98 82 60 59 77 98 103 72 16 -45 -88 -96 -81 -62 -60 -79 -98 -100 -65 -9 52 91 97 81 65 61 77 96 92 61 2 -58 -94 -99 -80 -63 -61 -78 -95 -94 -58 5 64 101 100 82 61 59 76 95 91 52 -12 -73 -105 -103 -75 -54 -60 -80 -99 -90 -45 23 82 110 100 71 50 56 85 104 91 36 -36 -95 -113 -95 -62 -46 -58 -89 -107 -85 -22 54 104 115 86 55 43 65 98 111 76 7 -68 -112 -111 -76 -49 -46 -74 -106 -110 -66 10 83 115 104 65 41 50 87 114 105 50 -27 -94 -115 -94 -58 -40 -57 -98 -117 -97 -32 48 102 112 83 51 43 68 105 118 83 12 -62 -106 -106 -74 -44 -49 -80 -109 -111 -67 4 71 106 96 66 48 57 91 112 102 52 -21 -79 -103 -88 -61 -50 -67 -95 -110 -91 -36 32 85 100 83 63 55 73 100 105 79 22 -43 -87 -97 -82 -62 -58 -77 -99 -98 -68 -10 52 91 97 78 63 64 80 99 93 58 -1 -60 -94 -96 -78 -63 -64 -82 -97 -91 -50 12 70 101 97 76 60 63 82 98 86 41 -24 -82 -107 -96 -71 -55 -65 -83 -98 -82 -29 40 94 110 93 64 51 63 91 101 74 15 -58 -105 -112 -86 -54 -49 -71 -98 -104 -65 5 76 113 106 74 46 51 79 106 99 50 -27 -93 -117 -97 -62 -44 -56 -91 -114 -92 -28 52 105 115 86 49 42 66 104 114 79 3 -72 -114 -108 -72 -43 -48 -81 -113 -111 -58 20 90 115 96 59 41 57 93 117 97 38 -44 -100 -110 -84 -50 -45 -72 -106 -115 -82 -9 63 103 101 71 47 53 83 111 107 60 -11 -78 -103 -93 -66 -49 -61 -92 -113 -93 -39 31 84 100 84 59 53 73 99 108 78 19 -47 -90 -97 -81 -61 -61 -81 -101 -101 -65 -1 56 93 94 76 60 64 85 100 91 50 -12 -68 -97 -93 -75 -61 -66 -87 -99 -83 -37 27 79 102 93 72 60 67 90 97 74 19 -42 -90 -106 -88 -65 -57 -70 -92 -96 -65 -3 62 103 107 78 57 53 77 98 93 53 -18 -83 -111 -101 -70 -50 -56 -83 -103 -88 -32 43 100 115 92 58 45 62 96 108 77 6 -67 -112 -111 -79 -46 -46 -77 -106 -105 -56 23 90 115 98 63 41 53 90 114 95 29 -51 -106 -114 -83 -50 -41 -68 -107 -113 -76
0.00000 0.04991 0.09963 0.14917 0.19852 0.24770 0.29670 0.34552 0.39417 0.44265 0.49096 0.53910 0.58708 0.63488 0.68253 0.73002 0.77734 0.82451 0.87152 0.91837 0.96507 1.01162 1.05802 1.10427 1.15037 1.19633 1.24214 1.28781 1.33333 1.37872 1.42396 1.46907 1.51404 1.55887 1.60357 1.64814 1.69257 1.73687 1.78105 1.82509 1.86901 1.91280 1.95646 2.00000 2.04342 2.08671 2.12988 2.17294 2.21587 2.25869 2.30139 2.34397 2.38643 2.42879 2.47103 2.51315 2.55517 2.59707 2.63886 2.68055 2.72213 2.76360 2.80496 2.84621 2.88737 2.92841 2.96936 3.01020 3.05094 3.09158 3.13212 3.17256 3.21290 3.25314 3.29329 3.33333 3.37329 3.41314 3.45290 3.49257 3.53215 3.57163 3.61102 3.65032 3.68953 3.72865 3.76767 3.80661 3.84546 3.88423 3.92291 3.96150 4.00000 4.03842 4.07675 4.11500 4.15317 4.19125 4.22925 4.26717 4.30501 4.34276 4.38044 4.41804 4.45555 4.49299 4.53035 4.56763 4.60483 4.64196 4.67901 4.71598 4.75288 4.78970 4.82645 4.86313 4.89973 4.93625 4.97271 5.00909 5.04540 5.08164 5.11780 5.15390 5.18993 5.22588 5.26177 5.29758 5.33333 5.36901 5.40463 5.44017 5.47565 5.51106 5.54640 5.58168 5.61689 5.65204 5.68712 5.72214 5.75709 5.79198 5.82681 5.86157 5.89627 5.93091 5.96549 6.00000 6.03445 6.06884 6.10317 6.13744 6.17165 6.20580 6.23989 6.27392 6.30789 6.34181 6.37566 6.40946 6.44320 6.47688 6.51050 6.54407 6.57758 6.61103 6.64443 6.67777 6.71106 6.74429 6.77747 6.81059 6.84366 6.87668 6.90964 6.94254 6.97539 7.00820 7.04094 7.07364 7.10628 7.13887 7.17141 7.20390 7.23633 7.26872 7.30105 7.33333 7.36557 7.39775 7.42988 7.46197 7.49400 7.52598 7.55792 7.58981 7.62164 7.65343 7.68518 7.71687 7.74852 7.78012 7.81167 7.84317 7.87463 7.90604 7.93741 7.96873 8.00000 8.03123 8.06241 8.09354 8.12464 8.15568 8.18668 8.21764 8.24855 8.27942 8.31024 8.34102 8.37176 8.40245 8.43310 8.46371 8.49427 8.52480 8.55527 8.58571 8.61610 8.64646 8.67677 8.70703 8.73726 8.76745 8.79759 8.82769 8.85776 8.88778 8.91776 8.94770 8.97760 9.00746 9.03728 9.06706 9.09681 9.12651 9.15617 9.18579 9.21538 9.24493 9.27443 9.30390 9.33333 9.36273 9.39208 9.42140 9.45068 9.47992 9.50912 9.53829 9.56742 9.59651 9.62557 9.65459 9.68357 9.71251 9.74142 9.77030 9.79914 9.82794 9.85670 9.88543 9.91413 9.94279 9.97141 10.00000 10.02855 10.05707 10.08556 10.11401 10.14242 10.17080 10.19915 10.22746 10.25574 10.28399 10.31220 10.34037 10.36852 10.39663 10.42471 10.45275 10.48076 10.50874 10.53669 10.56460 10.59248 10.62033 10.64814 10.67592 10.70368 10.73139 10.75908 10.78674 10.81436 10.84195 10.86951 10.89704 10.92454 10.95201 10.97944 11.00685 11.03422 11.06157 11.08888 11.11616 11.14341 11.17063 11.19783 11.22499 11.25212 11.27922 11.30629 11.33333 11.36035 11.38733 11.41428 11.44121 11.46810 11.49497 11.52180 11.54861 11.57539 11.60214 11.62886 11.65555 11.68222 11.70885 11.73546 11.76204 11.78859 11.81511 11.84161 11.86808 11.89452 11.92093 11.94731 11.97367 12.00000 12.02630 12.05258 12.07882 12.10505 12.13124 12.15741 12.18355 12.20966 12.23575 12.26181 12.28784 12.31385 12.33983 12.36578 12.39171 12.41761 12.44349 12.46934 12.49516 12.52096 12.54673 12.57248 12.59820 12.62390 12.64957 12.67521 12.70083 12.72643 12.75200 12.77754 12.80306 12.82856 12.85403 12.87947 12.90489 12.93029 12.95566 12.98101 13.00633 13.03163 13.05690 13.08215 13.10738 13.13258 13.15776 13.18291 13.20804 13.23315 13.25823 13.28329 13.30832 13.33333 13.35832 13.38329 13.40823 13.43315 13.45804 13.48291 13.50776 13.53259 13.55739 13.58217 13.60693 13.63166 13.65638 13.68107 13.70573 13.73038 13.75500 13.77960 13.80418 13.82873 13.85326 13.87778 13.90226 13.92673 13.95118 13.97560 14.00000 14.02438 14.04874 14.07307 14.09739 14.12168 14.14595 14.17020 14.19443 14.21864 14.24282 14.26699 14.29113 14.31526 14.33936 14.36344 14.38750 14.41154 14.43555 14.45955 14.48353 14.50748 14.53142 14.55533 14.57923 14.60310 14.62696 14.65079 14.67460 14.69839 14.72217 14.74592 14.76965 14.79336 14.81706 14.84073 14.86438 14.88801 14.91163 14.93522 14.95879 14.98235 15.00588 15.02940 15.05289 15.07637 15.09982 15.12326 15.14668 15.17008 15.19346 15.21682 15.24016 15.26348 15.28678 15.31007 15.33333 15.35658 15.37981 15.40302 15.42621 15.44938 15.47253 15.49566 15.51878 15.54188 15.56496 15.58802 15.61106 15.63408 15.65709 15.68007 15.70304 15.72599 15.74893 15.77184 15.79474 15.81761 15.84048 15.86332 15.88614 15.90895 15.93174 15.95451 15.97726 16.00000 16.02272 16.04542 16.06810 16.09077 16.11342 16.13605 16.15866 16.18126 16.20384 16.22640 16.24894 16.27147 16.29398 16.31647 16.33895 16.36141 16.38385 16.40628 16.42869 16.45108 16.47345 16.49581 16.51815 16.54048 16.56278 16.58507 16.60735 16.62961 16.65185 16.67407 16.69628 16.71847 16.74065 16.76281 16.78495 16.80708 16.82919 16.85128 16.87336 16.89542 16.91747 16.93950 16.96151 16.98351 17.00549 17.02746 17.04941 17.07134 17.09326 17.11517 17.13705 17.15892 17.18078 17.20262 17.22444 17.24625 17.26805 17.28982 17.31159 17.33333 17.35506 17.37678 17.39848 17.42017 17.44184 17.46349 17.48513 17.50676 17.52837 17.54996 17.57154 17.59310 17.61465 17.63619 17.65770 17.67921 17.70070 17.72217 17.74363 17.76508 17.78651 17.80792 17.82932 17.85071 17.87208 17.89344 17.91478 17.93611 17.95742 17.97872 18.00000 18.02127 18.04252 18.06376 18.08499 18.10620 18.12740 18.14858 18.16975 18.19091 18.21205 18.23317 18.25429 18.27539 18.29647 18.31754 18.33860 18.35964 18.38067 18.40168 18.42268 18.44367 18.46464 18.48560 18.50654 18.52748 18.54839 18.56930 18.59019 18.61106 18.63193 18.65277 18.67361 18.69443 18.71524 18.73604 18.75682 18.77759 18.79834 18.81908 18.83981 18.86052 18.88123 18.90191 18.92259 18.94325 18.96390 18.98453 19.00515 19.02576 19.04636 19.06694 19.08751 19.10807 19.12861 19.14914 19.16966 19.19016 19.21065 19.23113 19.25160 19.27205 19.29249 19.31292 19.33333 19.35374 19.37412 19.39450 19.41486 19.43522 19.45555 19.47588 19.49619 19.51649 19.53678 19.55706 19.57732 19.59757 19.61781 19.63803 19.65825 19.67845 19.69864 19.71881 19.73898 19.75913 19.77927 19.79940 19.81951 19.83961 19.85970 19.87978 19.89985 19.91990 19.93995 19.95998 19.97999
