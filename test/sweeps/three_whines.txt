1 95 133 97 16 -54 -74 -36 29 76 82 50 8 -27 -46 -48 -43 -25 2 37 59 43 -9 -75 -110 -86 -12 69 103 69 -16 -94 -113 -57 35 111 127 81 11 -41 -48 -24 11 33 35 24 9 -15 -45 -77 -88 -62 -3 58 87 59 -15 -89 -109 -59 35 112 121 60 -28 -87 -86 -25 48 93 87 46 1 -31 -41 -40 -32 -16 3 26 28 -2 -54 -103 -108 -52 36 109 119 60 -31 -91 -80 -10 80 121 97 23 -50 -81 -61 -16 25 44 39 24 2 -22 -51 -70 -66 -29 27 66 60 3 -72 -114 -83 3 101 147 111 24 -57 -83 -44 27 82 84 40 -18 -59 -70 -59 -37 -14 9 32 43 25 -20 -70 -88 -54 19 88 110 60 -28 -97 -99 -29 69 131 123 52 -30 -74 -63 -21 21 40 29 -1 -26 -49 -63 -71 -59 -18 36 79 83 30 -40 -89 -73 4 92 133 96 7 -81 -107 -62 22 83 94 50 -12 -55 -65 -48 -27 -6 9 18 17 0 -39 -74 -82 -40 38 110 128 75 -15 -82 -84 -17 74 121 97 14 -73 -107 -83 -22 31 51 37 6 -21 -41 -49 -52 -38 -3 41 67 56 -2 -65 -92 -54 35 121 145 92 -8 -84 -93 -38 40 85 69 7 -60 -93 -85 -48 -12 14 31 35 29 5 -31 -57 -51 -4 65 110 93 20 -66 -106 -67 24 108 127 77 -16 -88 -99 -52 10 46 39 3 -35 -58 -63 -55 -36 -4 41 75 84 47 -16 -66 -64 -4 78 124 98 10 -85 -122 -82 5 80 94 45 -28 -77 -83 -51 -9 16 26 22 10 -8 -31 -55 -52 -10 58 114 118 59 -29 -88 -79 -7 80 111 70 -23 -105 -128 -82 -4 52 62 27 -13 -41 -45 -35 -18 3 32 58 63 33 -24 -68 -69 -13 75 129 114 31 -67 -115 -87 -7 68 83 33 -49 -104 -105 -59 -5 34 48 41 29 10 -12 -32 -33 -2 52 95 91 31 -54 -107 -87 -7 84 119 76 -18 -101 -119 -71 8 59 54 10 -41 -64 -57 -35 -4 27 55 76 72 40 -14 -56 -54 0 72 107 73 -17 -108 -137 -82 11 88 91 31 -49 -94 -81 -30 23 49 42 22 2 -16 -28 -31 -17 25 76 107 88 15 -65 -100 -67 18 87 89 20 -78 -139 -121 -43 44 84 65 11 -36 -49 -31 -2 25 43 54 56 35 -7 -53 -68 -34 38 102 107 42 -54 -122 -111 -35 55 90 48 -33 -103 -113 -61 11 61 72 54 27 6 -7 -15 -16 8 46 73 70 16 -63 -111 -95 -15 73 109 63 -31 -112 -122 -60 26 80 71 12 -46 -68 -49 -9 30 56 66 68 50 15 -31 -58 -46 11 70 82 30 -62 -133 -132 -54 45 106 81 2 -73 -98 -56 17 68 74 44 5 -21 -29 -23 -13 14 48 79 75 28 -45 -99 -94 -26 56 90 45 -49 -128 -136 -64 36 102 96 37 -29 -53 -33 8 43 55 52 39 16 -17 -49 -64 -42 18 74 88 36 -54 -122 -118 -40 56 99 64 -24 -97 -107 -49 36 94 94 56 16 -12 -18 -12 -2 17 39 50 34 -17 -79 -113 -82 -3 78 100 44 -51 -117 -105 -27 68 108 77 0 -62 -70 -30 24 62 71 59 36 10 -20 -48 -55 -28 26 61 46 -20 -102 -136 -92 8 96 116 56 -36 -91 -74 0 74 100 69 11 -33 -44 -32 -10 10 33 52 49 18 -40 -88 -96 -45 35 83 61 -22 -107 -129 -66 40 119 119 57 -22 -60 -41 12 56 66 46 14 -16 -40 -59 -61 -38 10 58 68 21 -56 -113 -102 -22 71 110 68 -25 -99 -97 -26 67 114 101 42 -16 -39 -32 -9 12 21 27 22 -6 -49 -93 -100 -53 28 95 91 19 -71 -110 -69 30 110 119 53 -34 -83 -66 -2 56 77 59 25 -7 -31 -48 -52 -36 -1 38 43 4 -67 -120 -101 -17 83 131 96 2 -76 -85 -21 67 112 86 17 -47 -71 -51 -16 15 31 34 26 2 -38 -76 -84 -39 30 82 70 -3 -88 -114 -55 50 129 134 64 -30 -74 -54 12 61 68 33 -18 -50 -62 -63 -49 -23 20 53 53 10 -57 -97 -70 13 96 117 60 -39 -104 -83 2 92 123 83 6 -53 -65 -37 0 20 20 6 -9 -35 -66 -84 -63 -4 69 106 68 -14 -83 -86 -12 84 134 94 -1 -85 -97 -44 34 79 67 19 -28 -51 -52 -46 -29 -4 25 36 16 -37 -87 -88 -23 73 136 116 31 -63 -93 -40 51 110 93 12 -67 -97 -74 -20 19 34 23 8 -12 -36 -57 -58 -22 39 81 73 5 -75 -97 -45 59 135 129 49 -51 -95 -65 10 65 64 13 -45 -77 -76 -53 -22 4 34 53 43 -2 -52 -72 -33 49 112 109 30 -65 -110 -66 31 110 112 44 -45 -94 -76 -25 21 31 13 -16 -37 -52 -60 -51 -9 50 97 94 34 -46 -83 -45 46 116 114 31 -74 -122 -87 -2 70 77 30 -33 -68 -64 -38 -11 13 27 35 19 -15 -57 -67 -23 62 126 121 43 -56 -101 -61 32 99 92 9 -82 -120 -92 -21 35 48 29 1 -22 -33 -36 -26 3 50 80 65 3 -67 -88 -31 64 131 113 23 -79 -115 -69 17 71 57 -5 -71 -95 -73 -26 11 37 51 49 31 -6 -42 -42 4 73 110 77 -14 -98 -112 -42 57 114 82 -10 -91 -109 -59 9 47 39 3 -33 -47 -44 -28 -2 42 82 95 61 -11 -69 -65 2 85 111 52 -57 -130 -123 -39 54 89 49 -23 -73 -73 -32 11 37 40 35 18 -8 -38 -49 -17 48 108 112 42 -54 -109 -81 9 86 87 7 -90 -135 -97 -15 56 72 40 -4 -28 -29 -15 4 27 58 71 48 -11 -70 -83 -26 62 117 86 -11 -102 -126 -62 30 84 57 -21 -87 -94 -49 11 56 64 56 37 13 -13 -31 -20 27 76 84 31 -63 -122 -101 -11 83 106 42 -59 -118 -95 -16 57 74 39 -16 -48 -42 -19 12 43 67 81 60 7 -53 -78 -36 43 90 65 -28 -122 -142 -72 34 100 81 2 -68 -80 -33 28 62 58 37 11 -13 -29 -36 -17 36 83 88 36 -54 -112 -93 -8 76 86 14 -87 -137 -97 -1 79 98 55 -5 -34 -23 2 28 44 52 48 21 -29 -75 -80 -24 56 100 64 -33 -120 -122 -44 54 97 57 -33 -94 -85 -18 50 87 74 42 14 -7 -23 -22 -4 32 60 44 -19 -96 -127 -75 25 100 88 2 -89 -113 -52 41 100 81 15 -42 -56 -24 15 45 59 58 46 11 -41 -74 -59 -1 62 67 1 -95 -141 -97 12 102 113 40 -47 -81 -44 31 80 80 40 -4 -29 -37 -32 -14 20 56 66 24 -50 -109 -97 -22 66 91 30 -71 -127 -92 9 101 119 66 -8 -44 -30 10 41 47 38 16 -13 -50 -76 -72 -18 50 85 47 -43 -115 -105 -18 83 112 56 -40 -98 -70 10 82 103 68 14 -18 -28 -26 -16 4 28 36 8 -56 -111 -108 -32 65 113 71 -27 -100 -88 0 92 118 65 -21 -69 -59 -7 40 58 49 25 -3 -35 -62 -64 -27 31 62 30 -51 -117 -111 -19 91 136 86 -13 -80 -63 14 83 95 49 -17 -54 -57 -35 -12 11 36 43 15 -39 -90 -90 -25 60 100 53 -43 -112 -92 12 110 134 77 -13 -63 -49 5 45 49 21 -13 -39 -62 -72 -60 -11 49 78 41 -41 -102 -81 7 99 124 56 -46 -101 -66 27 97 102 44 -21 -55 -49 -26 -4 9 16 11 -20 -67 -95 -70 10 93 116 54 -48 -95 -56 45 121 110 25 -64 -91 -54 16 57 52 20 -14 -40 -53 -56 -34 8 49 49 -2 -76 -104 -46 57 137 125 32 -62 -88 -28 60 101 63 -16 -76 -82 -52 -13 13 25 28 12 -23 -63 -71 -26 51 100 75 -12 -90 -92 -8 101 141 87 -14 -84 -75 -13 44 52 16 -33 -60 -67 -58 -36 5 52 72 44 -25 -76 -63 19 106 124 52 -56 -111 -71 27 101 94 22 -52 -82 -58 -16 13 18 9 -8 -29 -60 -69 -32 43 109 108 34 -55 -89 -33 69 124 85 -19 -105 -110 -43 35 68 40 -12 -46 -55 -45 -24 4 34 53 32 -26 -74 -68 11 107 141 82 -28 -99 -79 8 85 84 8 -77 -110 -77 -19 26 38 29 11 -10 -32 -46 -22 37 90 88 19 -68 -98 -41 66 131 99 -3 -93 -107 -42 35 61 23 -36 -72 -68 -44 -12 25 55 70 50 -6 -55 -52 16 96 115 48 -59 -124 -89 12 95 93 13 -71 -99 -64 0 36 31 10 -14 -32 -42 -36 1 61 108 98 19 -64 -86 -23 71 112 57 -52 -131 -117 -29 56 76 30 -31 -62 -48 -16 14 35 47 44 14 -35 -63 -35 43 114 113 30 -75 -116 -62 38 90 56 -40 -114 -111 -45 30 60 48 19 -5 -16 -21 -11 23 70 84 44 -36 -97 -77 12 101 110 27 -83 -127 -78 15 72 52 -17 -72 -76 -35 13 43 61 64 49 9 -36 -48 -1 66 98 49 -54 -129 -113 -14 83 99 25 -70 -107 -67 13 63 56 16 -17 -31 -28 -11 19 63 91 77 7 -68 -88 -34 56 95 41 -68 -141 -118 -17 76 93 33 -37 -65 -35 13 47 53 47 29 -3 -39 -55 -21 50 101 80 -12 -104 -119 -43 56 92 33 -68 -125 -93 1 74 87 48 5 -15 -15 -1 16 40 63 49 -6 -76 -102 -51 44 104 71 -33 -120 -115 -26 70 92 32 -50 -83 -51 13 60 72 62 39 8 -24 -43 -25 29 71 52 -31 -116 -131 -52 58 111 57 -43 -107 -79 9 81 85 35 -19 -41 -28 -2 25 51 66 56 2 -64 -95 -50 33 84 45 -58 -136 -119 -17 90 113 52 -34 -67 -32 32 68 65 32 1 -25 -44 -46 -19 39 78 53 -27 -107 -113 -34 66 99 30 -74 -120 -69 34 105 101 42 -14 -30 -12 13 28 37 34 10 -41 -90 -93 -27 60 96 39 -64 -123 -83 24 107 97 12 -70 -81 -21 56 86 70 32 -1 -25 -38 -34 -8 33 46 2 -79 -127 -90 16 107 105 18 -78 -94 -20 76 112 67 -9 -57 -51 -12 25 40 45 33 -2 -52 -85 -65 5 66 61 -21 -110 -119 -32 83 138 86 -13 -72 -48 25 76 72 25 -22 -48 -52 -45 -18 22 56 42 -22 -93 -103 -30 68 108 50 -58 -112 -65 45 124 112 36 -36 -54 -24 17 32 25 7 -20 -58 -85 -75 -13 63 91 35 -60 -107 -57 53 125 98 -1 -86 -82 -7 71 92 49 -7 -40 -46 -39 -24 2 26 24 -25 -87 -105 -43 61 126 94 -11 -88 -72 24 108 109 32 -57 -86 -48 6 39 38 16 -7 -38 -66 -67 -20 45 73 31 -59 -109 -65 46 136 127 30 -67 -79 -13 64 83 35 -34 -75 -69 -45 -17 14 38 38 2 -60 -84 -37 55 113 81 -22 -101 -83 20 116 124 43 -49 -81 -45 11 36 22 -13 -39 -58 -69 -55 -4 62 92 50 -37 -87 -48 52 128 103 -2 -95 -98 -16 71 91 37 -32 -69 -58 -30 -5 12 21 9 -27 -71 -75 -13 81 132 87 -19 -91 -62 37 113 95 -2 -93 -107 -48 21 51 30 -6 -32 -47 -48 -32 15 61 66 14 -66 -89 -23 85 145 94 -19 -100 -77 9 79 65 -10 -79 -94 -60 -13 19 35 39 18 -20 -54 -45 21 94 105 32 -72 -107 -39 74 126 74 -32 -102 -85 -15 40 38 -4 -42 -58 -53 -33 5 55 89 68 -2 -64 -60 23 108 111 18 -93 -125 -55 50 97 47 -34 -85 -69 -21 17 28 23 9 -16 -47 -50 -3 74 122 89 -13 -92 -77 17 101 88 -10 -111 -125 -55 33 63 35 -14 -38 -36 -20 2 33 64 60 7 -57 -73 -13 87 130 70 -47 -118 -85 17 81 55 -31 -100 -99 -39 21 48 46 33 9 -17 -34 -13 47 95 79 -8 -97 -101 -15 89 111 30 -80 -121 -69 21 66 38 -23 -57 -54 -20 14 46 74 78 33 -31 -65 -26 58 105 58 -56 -135 -111 -5 89 85 0 -79 -85 -33 33 54 40 12 -9 -26 -33 -7 50 101 90 12 -80 -100 -30 71 93 14 -99 -141 -80 26 84 64 0 -41 -37 -3 25 44 56 48 8 -48 -72 -28 60 108 64 -46 -125 -104 1 81 68 -21 -101 -100 -26 49 77 59 27 2 -11 -16 2 42 75 53 -29 -104 -106 -20 80 101 16 -91 -125 -55 45 89 47 -28 -65 -43 2 42 64 67 51 8 -45 -60 -17 55 80 17 -90 -144 -89 30 106 76 -20 -92 -72 9 72 74 32 -9 -26 -26 -14 16 58 80 42 -41 -103 -83 7 84 64 -37 -128 -120 -17 87 109 44 -28 -48 -15 32 57 51 33 4 -35 -68 -54 12 79 74 -8 -105 -122 -38 69 98 26 -75 -107 -44 51 100 80 27 -10 -21 -14 1 25 45 35 -21 -94 -111 -44 60 104 42 -67 -119 -63 49 113 74 -15 -70 -52 10 58 68 52 25 -13 -46 -59 -25 35 61 11 -85 -136 -82 38 120 93 -11 -87 -65 25 95 88 23 -30 -47 -30 -4 21 45 49 12 -58 -102 -71 20 84 56 -47 -125 -94 20 120 120 36 -44 -55 0 52 62 34 -4 -35 -57 -64 -33 27 70 46 -39 -112 -89 12 103 97 0 -94 -89 0 97 112 54 -15 -43 -28 -5 12 22 17 -10 -65 -101 -76 15 95 88 -3 -92 -88 8 109 117 30 -64 -82 -21 48 72 45 6 -27 -49 -54 -36 9 45 26 -47 -112 -90 16 117 122 29 -70 -79 3 92 103 35 -46 -75 -48 -6 20 29 27 0 -48 -82 -64 12 80 70 -20 -103 -91 18 125 133 44 -56 -75 -13 52 63 23 -33 -59 -65 -54 -23 26 61 40 -31 -89 -67 30 115 102 0 -95 -86 11 107 110 33 -50 -70 -37 3 19 10 -3 -31 -66 -80 -41 42 106 80 -14 -89 -63 45 126 102 -5 -96 -91 -8 65 67 18 -34 -56 -50 -34 -8 26 40 6 -58 -91 -38 71 140 98 -14 -91 -60 42 106 72 -26 -96 -87 -29 20 32 20 -1 -26 -55 -53 -7 65 90 33 -60 -99 -29 88 142 81 -36 -97 -60 26 68 31 -37 -80 -75 -43 -9 26 53 50 4 -56 -59 13 100 115 27 -82 -108 -25 86 114 40 -58 -96 -54 8 31 17 -15 -36 -50 -54 -19 48 102 86 3 -74 -64 31 117 99 -11 -113 -112 -21 68 71 9 -53 -67 -41 -8 19 34 37 7 -44 -66 -16 80 132 86 -31 -104 -64 42 101 55 -57 -122 -95 -11 45 44 15 -14 -29 -33 -19 26 75 79 12 -72 -86 -4 103 128 38 -81 -119 -50 45 72 12 -67 -93 -57 -5 32 50 53 35 -13 -46 -24 51 109 76 -30 -117 -96 16 102 82 -21 -104 -96 -20 46 46 4 -33 -43 -33 -9 34 81 92 41 -43 -81 -21 75 105 25 -96 -140 -70 43 90 40 -43 -75 -47 10 40 45 33 9 -25 -48 -24 51 111 87 -13 -104 -96 6 87 67 -40 -125 -111 -17 63 71 26 -15 -24 -11 6 35 63 66 13 -63 -86 -21 77 113 31 -88 -129 -59 48 84 21 -68 -93 -46 26 63 65 46 21 -11 -34 -13 45 84 50 -51 -126 -96 19 103 75 -36 -115 -88 10 78 63 3 -41 -38 -10 22 54 75 65 6 -63 -77 -12 73 78 -17 -126 -136 -38 78 101 27 -61 -72 -13 53 68 46 12 -13 -32 -33 3 63 88 35 -67 -117 -67 42 93 29 -86 -133 -65 50 103 70 3 -30 -17 14 35 47 47 16 -43 -89 -64 25 95 65 -45 -126 -98 15 98 72 -27 -93 -66 21 80 79 46 12 -15 -27 -21 16 56 43 -35 -116 -114 -16 89 97 0 -99 -96 0 94 92 20 -46 -50 -9 32 54 57 39 -6 -59 -78 -26 52 70 -8 -111 -133 -38 86 121 45 -54 -75 -7 69 84 43 -10 -35 -40 -29 4 46 62 15 -72 -115 -58 48 96 29 -82 -121 -44 79 125 72 -13 -46 -15 24 44 37 13 -20 -63 -84 -47 33 84 42 -60 -116 -63 55 120 65 -46 -97 -41 54 101 72 10 -28 -34 -27 -9 18 33 3 -69 -115 -75 35 113 79 -33 -102 -54 61 124 77 -22 -76 -48 15 52 48 23 -8 -46 -70 -50 10 64 37 -57 -120 -76 49 135 103 -9 -82 -45 48 96 60 -14 -58 -57 -33 -6 23 41 19 -42 -92 -70 24 99 71 -38 -110 -66 56 136 100 -4 -68 -45 13 47 28 -8 -38 -66 -71 -45 21 75 59 -30 -97 -63 50 128 87 -30 -103 -58 47 106 71 -8 -57 -51 -26 -1 11 15 -7 -60 -93 -56 46 119 87 -21 -94 -47 66 127 71 -40 -99 -60 17 57 39 -5 -34 -52 -54 -29 25 60 27 -54 -98 -44 77 144 90 -31 -93 -38 59 96 35 -53 -91 -64 -16 16 29 26 -1 -47 -70 -25 63 105 49 -61 -102 -27 94 136 59 -55 -94 -38 35 50 6 -41 -67 -63 -43 1 56 76 30 -50 -76 -6 99 121 31 -86 -108 -16 84 95 17 -67 -81 -40 2 21 13 -2 -33 -64 -51 18 102 114 30 -72 -78 18 113 96 -14 -112 -102 -14 58 52 -4 -44 -51 -36 -12 24 56 45 -19 -76 -51 52 135 106 -15 -103 -75 30 92 43 -58 -110 -79 -12 35 37 23 -1 -29 -42 -12 58 100 56 -48 -102 -43 77 129 53 -68 -116 -54 37 58 6 -55 -75 -47 -10 28 64 74 29 -36 -57 3 94 106 12 -104 -118 -20 87 89 -3 -89 -88 -22 33 38 12 -13 -31 -38 -16 45 106 95 3 -83 -70 30 104 65 -59 -138 -95 14 77 49 -23 -58 -38 -3 28 48 51 19 -35 -63 -19 80 122 54 -68 -120 -50 59 85 -1 -98 -116 -41 40 65 40 10 -10 -19 -7 29 76 72 -2 -90 -90 6 104 92 -24 -121 -104 3 75 51 -32 -78 -52 3 43 62 64 40 -12 -50 -24 52 94 38 -80 -138 -69 56 104 31 -75 -101 -32 50 69 29 -15 -30 -24 -4 38 81 82 9 -75 -88 -6 83 69 -44 -140 -114 5 94 74 -9 -61 -37 16 52 56 38 9 -33 -57 -23 55 98 43 -71 -129 -61 56 89 9 -98 -114 -28 70 91 47 0 -18 -7 7 35 58 45 -25 -97 -88 5 95 74 -39 -124 -89 26 100 57 -37 -80 -37 33 72 66 43 10 -29 -47 -15 48 67 -4 -106 -131 -39 81 104 10 -88 -84 9 89 80 14 -37 -37 -10 21 48 63 37 -35 -95 -70 23 82 30 -87 -138 -63 69 121 57 -37 -60 -7 57 67 36 1 -30 -52 -45 5 67 64 -22 -112 -101 6 97 70 -45 -116 -65 52 118 81 4 -33 -19 10 28 33 23 -19 -80 -99 -34 67 91 9 -99 -106 4 105 99 -3 -81 -59 25 83 71 27 -11 -34 -44 -24 18 46 3 -86 -124 -53 72 122 45 -68 -88 2 98 102 21 -52 -56 -14 23 37 38 14 -42 -84 -67 14 77 41 -67 -123 -52 81 140 71 -40 -69 -7 67 73 19 -31 -56 -55 -36 8 52 44 -30 -99 -79 24 109 73 -44 -110 -45 75 127 68 -25 -58 -26 15 28 14 -8 -45 -82 -77 -3 79 84 -6 -94 -72 42 130 87 -30 -97 -46 50 90 48 -13 -47 -48 -35 -10 25 29 -26 -92 -90 7 114 116 11 -86 -63 50 118 71 -34 -89 -54 5 37 31 5 -26 -58 -66 -19 57 74 0 -91 -87 26 134 120 6 -84 -58 33 79 37 -38 -77 -65 -34 1 34 46 6 -61 -77 -2 97 107 7 -94 -81 36 124 94 -13 -83 -57 7 35 11 -21 -49 -66 -57 -7 69 94 29 -65 -74 21 121 105 -15 -109 -80 25 88 51 -28 -69 -56 -21 5 21 20 -12 -64 -69 10 111 123 24 -80 -73 36 112 68 -51 -116 -76 8 48 26 -11 -34 -45 -38 5 61 72 4 -76 -71 34 133 110 -13 -103 -69 33 78 22 -65 -96 -61 -7 26 42 36 1 -45 -45 26 104 91 -16 -107 -69 52 121 64 -58 -110 -53 23 44 4 -43 -55 -46 -17 36 85 81 7 -68 -49 54 120 63 -67 -132 -60 56 87 15 -69 -80 -30 19 35 26 8 -25 -50 -22 63 123 80 -38 -102 -41 72 98 1 -112 -123 -33 53 60 8 -33 -34 -17 10 48 70 35 -39 -82 -20 91 124 31 -96 -115 -16 76 56 -42 -106 -75 -1 48 54 38 14 -19 -30 10 76 91 8 -96 -105 4 105 82 -40 -121 -81 22 66 28 -36 -58 -31 5 45 77 72 15 -55 -59 24 98 61 -63 -144 -85 41 100 31 -67 -84 -21 43 58 33 1 -23 -34 -8 52 100 67 -44 -109 -58 55 90 -2 -120 -126 -22 79 78 10 -40 -30 9 39 51 52 15 -48 -74 -16 80 95 -1 -111 -113 -5 87 57 -53 -109 -58 36 83 62 24 -1 -18 -13 22 66 53 -32 -113 -92 23 103 55 -69 -124 -49 63 89 19 -51 -52 -4 43 63 63 37 -18 -66 -41 39 78 7 -109 -139 -34 90 98 0 -87 -60 31 84 59 5 -25 -32 -16 18 63 69 -1 -90 -100 -7 83 56 -65 -136 -72 60 116 56 -27 -45 0 46 52 37 7 -38 -72 -49 31 87 38 -76 -128 -47 75 96 -1 -97 -79 25 98 84 23 -17 -23 -12 7 36 37 -23 -100 -107 -8 93 82 -32 -113 -64 60 114 50 -47 -68 -9 50 65 45 12 -29 -60 -50 16 62 13 -92 -130 -40 91 121 22 -76 -63 35 101 68 -8 -50 -39 -12 15 42 41 -13 -84 -90 -5 84 60 -54 -123 -55 80 135 64 -37 -57 5 55 50 11 -27 -57 -69 -38 33 70 22 -77 -108 -15 99 101 -8 -99 -61 55 116 71 -10 -46 -30 -3 12 19 4 -48 -99 -76 27 108 68 -48 -103 -20 101 118 19 -78 -69 12 65 54 9 -31 -52 -54 -23 31 46 -17 -100 -90 29 133 105 -20 -90 -30 80 102 24 -60 -75 -33 8 25 26 3 -49 -83 -41 53 92 20 -87 -94 26 135 112 -5 -80 -45 35 62 15 -41 -65 -64 -40 10 60 50 -30 -90 -42 73 126 42 -80 -97 10 109 91 -7 -72 -56 -7 17 11 -7 -39 -73 -64 12 100 96 -8 -90 -42 79 129 41 -79 -103 -16 64 58 -4 -49 -54 -38 -10 28 44 -1 -69 -75 20 129 117 -6 -95 -50 64 102 18 -81 -101 -40 20 31 18 -6 -37 -56 -18 58 94 27 -78 -86 24 134 107 -24 -104 -61 37 63 0 -65 -79 -49 -9 32 62 44 -22 -65 -17 86 118 24 -96 -97 18 109 71 -42 -96 -59 12 33 7 -23 -42 -52 -23 48 106 76 -27 -84 -17 94 108 -9 -119 -104 7 76 43 -37 -65 -43 -4 25 43 32 -17 -63 -36 65 135 69 -59 -106 -20 85 74 -39 -119 -88 2 51 36 2 -20 -29 -16 31 81 67 -24 -93 -46 77 124 33 -95 -114 -11 69 44 -47 -89 -55 2 42 60 51 12 -39 -35 41 105 59 -66 -126 -46 79 98 -8 -105 -88 3 55 31 -16 -38 -31 -8 38 89 83 -1 -78 -55 51 102 18 -112 -133 -26 80 70 -21 -72 -41 19 46 45 27 -7 -44 -34 43 109 71 -50 -118 -51 67 78 -29 -126 -100 10 79 56 1 -22 -14 7 38 67 51 -26 -91 -58 54 109 27 -101 -122 -15 81 57 -43 -92 -44 31 69 62 35 2 -31 -25 36 81 32 -83 -131 -44 82 93 -19 -112 -75 32 86 39 -26 -42 -16 21 53 75 49 -29 -83 -45 54 81 -18 -134 -120 11 106 69 -36 -73 -14 55 69 36 0 -27 -41 -14 51 86 19 -90 -115 -16 84 60 -65 -128 -55 66 107 45 -21 -26 5 32 45 40 3 -65 -90 -22 79 78 -33 -126 -81 50 103 26 -74 -75 11 80 78 35 -2 -27 -31 -3 45 42 -39 -123 -93 33 111 47 -75 -100 1 98 86 -4 -56 -32 16 47 52 35 -15 -75 -70 9 74 24 -94 -132 -25 104 111 6 -74 -37 54 86 41 -16 -44 -42 -20 24 59 26 -65 -113 -42 74 89 -21 -117 -69 63 128 66 -26 -46 0 36 36 15 -20 -64 -83 -30 60 80 -14 -108 -77 51 123 50 -68 -84 7 92 83 15 -32 -38 -28 -5 27 22 -42 -109 -81 38 120 61 -66 -92 12 114 90 -13 -77 -42 26 49 33 3 -38 -71 -53 17 67 14 -91 -106 7 129 116 -8 -82 -29 69 85 14 -55 -66 -39 -7 26 40 1 -72 -88 -1 97 78 -39 -108 -33 101 129 36 -63 -56 9 44 20 -21 -51 -73 -57 8 75 62 -36 -95 -26 100 120 7 -98 -67 47 101 47 -37 -61 -40 -8 11 17 -7 -65 -87 -15 95 118 13 -86 -52 72 124 34 -81 -92 -12 51 40 -5 -37 -53 -48 -3 55 51 -29 -94 -38 91 143 49 -75 -79 27 92 38 -58 -93 -55 -3 25 34 14 -35 -64 -19 76 105 9 -96 -69 60 136 60 -64 -93 -18 45 30 -27 -61 -63 -39 10 65 73 0 -71 -38 76 127 32 -95 -101 13 100 54 -46 -87 -43 7 21 13 -8 -44 -59 -8 88 120 29 -78 -66 52 116 33 -95 -118 -25 57 45 -13 -48 -41 -19 17 54 52 -17 -78 -32 86 134 38 -90 -95 18 89 27 -79 -106 -44 24 42 30 7 -24 -37 6 82 88 -4 -102 -64 64 124 31 -94 -106 -8 59 26 -43 -69 -43 0 43 72 59 -12 -61 -16 85 102 -11 -124 -93 35 101 26 -79 -90 -15 41 38 7 -19 -35 -27 34 100 88 -17 -95 -43 75 92 -25 -135 -101 19 82 33 -37 -49 -14 25 46 54 21 -42 -62 13 108 90 -38 -125 -62 61 80 -27 -114 -84 16 70 51 15 -8 -18 -3 47 81 32 -70 -106 -9 100 80 -54 -129 -57 57 70 -10 -72 -49 12 51 68 56 11 -45 -41 39 92 21 -104 -131 -14 98 65 -51 -102 -31 58 67 18 -22 -29 -13 23 75 79 0 -90 -75 33 91 4 -124 -123 3 100 66 -26 -53 -8 44 57 41 8 -38 -60 -8 79 80 -28 -124 -81 49 92 -7 -110 -85 30 95 68 8 -16 -9 7 38 55 13 -74 -107 -23 86 76 -52 -128 -50 75 92 -2 -75 -44 33 73 62 31 -7 -46 -38 28 65 -2 -113 -123 2 109 71 -53 -95 -6 91 80 4 -41 -29 2 32 59 41 -30 -98 -62 43 79 -20 -129 -96 47 127 61 -40 -51 20 66 50 8 -29 -55 -51 7 67 44 -65 -120 -38 85 85 -32 -110 -43 80 113 45 -25 -29 0 20 30 16 -35 -96 -80 24 100 37 -86 -101 17 120 75 -42 -80 -8 71 72 24 -15 -41 -48 -12 40 30 -56 -123 -60 79 123 20 -87 -55 64 113 40 -50 -60 -13 25 37 27 -14 -73 -79 4 78 37 -82 -114 2 128 113 -9 -75 -16 65 63 1 -48 -59 -50 -11 42 49 -25 -100 -60 64 114 18 -95 -73 58 128 63 -38 -61 -14 20 19 -1 -40 -79 -73 9 95 66 -48 -95 0 117 101 -30 -99 -34 66 76 11 -42 -51 -39 -10 25 26 -38 -99 -52 78 134 42 -77 -64 57 116 35 -72 -85 -22 30 32 7 -27 -61 -57 14 80 45 -64 -96 13 135 111 -23 -92 -24 66 57 -24 -75 -67 -32 9 45 40 -22 -75 -30 82 116 7 -102 -66 70 123 34 -73 -78 -6 31 11 -26 -52 -62 -34 39 101 53 -54 -75 35 127 71 -70 -115 -21 77 59 -27 -69 -47 -11 15 31 11 -46 -70 1 114 120 -3 -95 -38 84 97 -21 -116 -81 10 47 19 -19 -35 -42 -7 54 79 9 -81 -57 68 140 49 -88 -96 10 77 20 -75 -90 -39 13 42 47 17 -38 -42 34 109 65 -63 -109 -8 109 83 -48 -112 -45 36 39 -14 -48 -46 -21 29 85 79 -7 -73 -20 92 98 -32 -133 -79 52 84 0 -78 -63 1 35 33 17 -19 -47 -13 80 118 31 -87 -82 39 98 5 -117 -113 -4 69 40 -17 -33 -18 10 49 68 24 -62 -72 33 121 61 -80 -123 -18 80 40 -68 -101 -32 42 59 44 17 -17 -26 24 90 59 -61 -122 -32 91 83 -49 -124 -51 52 61 -10 -52 -37 5 46 79 64 -11 -71 -25 73 80 -44 -144 -82 58 94 -2 -83 -53 31 60 37 3 -22 -33 1 74 91 2 -103 -81 39 91 -14 -129 -100 29 97 45 -26 -30 6 38 52 48 -8 -72 -60 43 103 21 -107 -114 13 95 26 -85 -88 8 81 69 27 -2 -20 -10 35 67 10 -97 -114 2 104 49 -83 -111 -1 94 58 -31 -58 -9 44 61 60 18 -45 -69 1 73 27 -98 -137 -18 105 80 -40 -82 -3 79 70 10 -26 -33 -15 27 68 37 -62 -110 -27 82 57 -73 -128 -24 103 100 6 -46 -9 41 50 30 -6 -56 -76 -13 74 60 -58 -125 -37 92 84 -39 -100 -23 83 93 30 -18 -25 -13 13 38 15 -70 -115 -39 86 88 -35 -111 -28 96 100 -7 -73 -28 42 62 40 2 -44 -67 -24 49 39 -65 -131 -41 103 114 -7 -86 -20 82 87 4 -52 -45 -16 18 43 25 -51 -102 -37 74 75 -47 -120 -31 111 122 12 -63 -24 42 48 10 -33 -64 -68 -14 60 57 -42 -108 -29 100 101 -28 -102 -22 94 98 10 -48 -38 -7 10 16 -6 -71 -95 -19 93 92 -30 -97 -11 113 99 -25 -91 -31 50 56 11 -31 -53 -53 -8 47 29 -67 -103 -2 126 111 -25 -88 -3 96 71 -32 -84 -49 1 24 26 -1 -56 -73 3 91 62 -61 -100 18 137 98 -34 -84 -11 54 32 -32 -66 -64 -37 19 66 34 -59 -75 32 127 70 -71 -98 18 111 62 -46 -77 -30 13 14 -4 -36 -71 -50 47 115 55 -64 -72 53 127 41 -90 -94 9 67 28 -37 -57 -40 -13 29 47 -9 -80 -49 79 141 39 -86 -69 54 95 -2 -100 -88 -8 33 28 3 -28 -51 -13 70 90 -7 -98 -38 99 126 0 -104 -62 40 52 -23 -78 -66 -23 22 60 52 -17 -61 1 106 93 -42 -119 -32 93 82 -38 -100 -47 25 30 -3 -29 -46 -32 39 107 75 -39 -81 16 113 55 -90 -127 -19 73 43 -40 -63 -25 13 40 45 3 -54 -42 61 130 46 -87 -92 31 95 3 -109 -98 0 56 35 -1 -19 -24 7 68 81 -8 -94 -48 82 111 -12 -122 -74 45 64 -26 -85 -53 9 50 61 44 -11 -48 6 93 72 -63 -130 -30 94 69 -57 -107 -28 55 46 -10 -34 -28 1 56 95 45 -58 -78 24 99 18 -122 -122 10 94 33 -55 -55 7 49 46 28 -14 -50 -16 74 101 -4 -115 -78 55 82 -37 -127 -69 52 83 27 -15 -15 5 35 66 39 -49 -96 -14 97 69 -71 -132 -26 83 53 -54 -81 -9 59 68 47 10 -32 -32 35 76 1 -119 -109 30 109 18 -101 -80 40 88 29 -33 -34 2 37 68 58 -20 -86 -42 62 66 -61 -144 -54 89 95 -17 -71 -10 62 64 22 -13 -42 -36 24 81 32 -87 -113 4 96 25 -102 -97 30 112 64 -16 -26 7 33 42 27 -36 -95 -55 58 87 -27 -125 -59 79 93 -18 -87 -25 69 81 36 -6 -30 -31 8 52 12 -97 -119 0 111 58 -76 -87 34 112 50 -40 -52 0 41 48 31 -25 -81 -55 40 66 -40 -131 -58 94 121 7 -74 -16 73 71 7 -40 -50 -33 15 56 22 -78 -104 6 100 41 -91 -94 41 129 67 -32 -43 8 36 25 -8 -52 -88 -42 55 79 -25 -112 -38 100 105 -23 -94 -18 82 80 8 -37 -42 -22 9 32 -13 -96 -92 30 125 52 -77 -69 62 122 31 -71 -60 12 45 28 -7 -48 -73 -29 54 54 -55 -112 -11 128 113 -24 -82 5 89 50 -38 -72 -47 -12 26 40 -9 -82 -60 55 110 11 -103 -54 91 127 17 -74 -44 25 35 -7 -44 -70 -61 7 81 57 -54 -82 31 131 65 -78 -92 27 99 38 -48 -64 -29 3 15 8 -46 -86 -24 98 116 -9 -94 -12 109 86 -50 -105 -32 45 38 -10 -41 -53 -33 29 69 8 -82 -59 84 142 31 -92 -57 58 76 -24 -94 -65 -10 24 37 14 -42 -56 23 107 59 -73 -92 39 131 48 -79 -87 6 48 0 -52 -62 -43 7 72 76 -10 -74 -2 115 88 -58 -120 -16 92 53 -52 -84 -28 18 24 8 -26 -55 -21 81 120 19 -90 -43 86 93 -44 -130 -57 47 51 -12 -47 -34 -6 36 63 21 -62 -58 65 134 34 -101 -82 47 78 -26 -109 -71 13 47 37 11 -23 -30 30 97 53 -74 -96 25 119 38 -99 -100 12 63 2 -61 -54 -10 35 73 65 -13 -62 2 101 68 -81 -131 -13 93 44 -72 -85 -4 49 33 0 -26 -34 7 89 96 -9 -100 -35 87 65 -80 -140 -35 74 57 -25 -46 -8 30 52 49 -4 -66 -35 76 105 -17 -124 -64 68 68 -59 -113 -34 59 66 26 -3 -17 -3 48 75 0 -102 -78 58 102 -16 -127 -67 58 71 -20 -67 -25 34 66 64 26 -39 -51 34 86 -4 -129 -103 47 104 -3 -98 -47 56 73 15 -25 -25 -5 43 83 34 -74 -93 16 89 -5 -133 -97 50 107 22 -51 -22 36 56 41 6 -49 -60 14 89 34 -99 -112 19 98 8 -106 -69 53 97 44 -9 -15 -1 26 51 14 -82 -106 3 101 37 -100 -98 39 107 23 -68 -39 39 70 51 14 -33 -56 -5 60 16 -106 -123 14 117 45 -78 -65 56 98 30 -39 -36 -3 30 55 25 -59 -98 -12 83 25 -111 -105 41 132 51 -52 -36 43 64 24 -19 -53 -58 -2 66 35 -82 -108 14 111 35 -93 -74 61 115 44 -33 -31 2 20 25 -7 -78 -97 2 100 47 -82 -87 51 124 29 -79 -49 47 77 29 -17 -45 -47 -5 46 8 -96 -103 34 131 50 -77 -54 72 105 11 -69 -49 4 30 29 -2 -65 -79 9 85 18 -103 -77 76 141 33 -73 -34 56 57 -11 -55 -61 -40 15 59 13 -81 -72 56 120 14 -104 -47 93 109 3 -67 -34 14 18 -2 -39 -82 -59 44 105 20 -89 -41 99 117 -18 -101 -28 69 60 -16 -55 -48 -22 17 36 -23 -92 -42 97 127 -3 -92 -11 104 72 -55 -94 -31 29 28 2 -34 -62 -27 61 76 -29 -101 -5 132 104 -43 -92 4 73 18 -63 -77 -41 3 45 44 -28 -72 2 112 78 -62 -100 30 120 46 -76 -77 2 33 -1 -36 -55 -51 15 98 69 -45 -72 46 127 31 -108 -87 42 77 -3 -68 -53 -10 21 33 4 -55 -51 62 135 44 -87 -62 71 93 -35 -120 -59 35 41 1 -29 -36 -16 50 81 6 -86 -38 100 118 -25 -116 -34 69 36 -65 -90 -31 24 47 45 -2 -48 -4 93 85 -48 -118 -9 111 56 -82 -98 -1 50 9 -40 -44 -24 29 89 71 -31 -75 26 114 29 -116 -110 32 86 -1 -79 -48 16 41 34 3 -39 -33 59 120 32 -95 -74 61 84 -48 -135 -55 57 59 -2 -29 -16 15 54 65 -7 -86 -34 91 94 -51 -130 -29 79 33 -79 -84 2 57 57 31 -8 -31 13 83 54 -79 -118 4 106 28 -104 -87 32 72 4 -47 -32 13 55 78 36 -52 -63 36 90 -22 -141 -84 67 88 -25 -82 -11 60 54 16 -18 -36 -5 70 84 -23 -118 -44 80 52 -92 -126 4 101 56 -22 -26 14 43 52 25 -50 -82 5 97 33 -103 -106 34 96 -7 -99 -44 63 82 39 -1 -22 -15 33 60 -21 -121 -78 66 94 -37 -116 -19 96 65 -34 -52 2 48 58 38 -22 -78 -26 65 37 -100 -128 11 118 45 -70 -49 58 83 25 -27 -36 -20 30 66 11 -95 -92 40 88 -29 -129 -41 103 100 -6 -45 5 46 39 9 -41 -79 -36 65 64 -61 -119 -5 114 49 -80 -68 52 102 42 -18 -29 -16 11 33 -10 -99 -95 35 111 9 -103 -42 98 97 -22 -71 -7 54 48 16 -31 -69 -38 43 44 -67 -123 -3 130 81 -57 -62 54 95 21 -53 -50 -16 16 41 5 -79 -80 32 97 -3 -115 -43 109 117 -7 -65 -2 51 28 -22 -58 -71 -31 56 61 -44 -100 6 124 61 -78 -74 57 105 27 -51 -44 -10 11 13 -24 -89 -71 53 116 14 -96 -24 110 95 -42 -92 -6 59 31 -19 -47 -56 -18 45 37 -65 -94 32 144 66 -73 -57 66 89 -16 -87 -55 -1 25 25 -15 -70 -45 64 94 -22 -105 -5 132 93 -49 -82 10 54 0 -56 -68 -48 9 68 43 -54 -66 60 128 18 -106 -51 85 86 -28 -81 -35 12 14 -4 -42 -69 -13 97 98 -28 -85 26 127 39 -102 -89 27 63 -2 -53 -49 -21 23 54 4 -77 -39 98 131 -8 -103 -15 91 41 -83 -99 -18 35 30 4 -32 -43 22 97 49 -75 -74 68 129 1 -111 -54 51 37 -48 -77 -39 9 57 66 0 -63 3 111 72 -80 -110 24 105 12 -94 -67 17 34 1 -26 -43 -18 66 110 20 -84 -34 95 75 -81 -132 -14 76 26 -52 -48 -4 30 50 23 -43 -51 54 126 28 -107 -69 67 65 -67 -119 -31 54 46 6 -16 -21 17 78 56 -53 -95 25 119 25 -115 -85 45 64 -34 -80 -31 33 62 60 8 -47 -13 82 69 -71 -128 -7 103 29 -96 -75 34 65 8 -30 -27 2 60 92 20 -85 -51 72 70 -80 -140 -18 95 43 -53 -44 24 54 43 12 -39 -42 40 103 11 -115 -78 65 68 -69 -120 -12 84 59 -4 -17 0 30 63 30 -70 -96 20 106 6 -125 -75 67 76 -40 -79 -4 66 68 37 -9 -43 -8 67 35 -95 -124 16 110 14 -104 -50 70 78 -3 -41 -13 26 58 58 -20 -92 -34 73 37 -106 -122 32 117 30 -65 -24 58 63 17 -21 -49 -29 51 70 -38 -123 -36 90 45 -95 -93 48 113 38 -29 -15 17 35 31 -20 -94 -64 57 83 -47 -122 -11 111 53 -73 -59 48 85 42 -7 -37 -34 14 48 -26 -123 -69 82 101 -40 -95 21 112 46 -48 -44 14 39 39 5 -66 -76 18 75 -25 -127 -43 113 105 -33 -64 32 83 27 -36 -54 -39 11 56 12 -89 -82 56 101 -28 -111 -5 123 82 -28 -47 9 33 15 -21 -72 -81 14 91 19 -98 -52 97 106 -36 -92 10 93 49 -26 -46 -34 -6 30 0 -89 -86 51 128 17 -92 -18 111 77 -50 -78 -4 42 26 -9 -53 -69 1 74 15 -100 -62 98 132 -8 -85 2 84 33 -57 -71 -35 6 40 21 -60 -73 44 113 9 -105 -28 115 96 -36 -79 -5 37 3 -40 -65 -60 11 90 41 -73 -52 91 116 -29 -109 -7 92 44 -51 -64 -23 5 22 -2 -67 -61 57 131 27 -90 -25 106 73 -74 -102 -7 48 16 -27 -47 -40 20 72 19 -83 -46 106 127 -23 -103 -4 82 13 -85 -77 -13 28 40 12 -45 -41 63 109 -7 -107 -19 117 74 -72 -93 8 46 -13 -55 -54 -22 44 90 26 -67 -25 103 88 -70 -119 8 95 13 -80 -57 6 28 19 -12 -52 -19 89 112 -13 -98 2 108 25 -117 -95 26 60 -3 -42 -31 4 48 64 -11 -77 -3 123 75 -84 -103 32 78 -34 -109 -50 35 51 32 -3 -31 6 88 67 -65 -102 32 117 2 -119 -62 51 43 -38 -59 -16 32 73 64 -19 -63 27 105 10 -128 -85 69 78 -48 -87 -6 53 34 0 -29 -25 37 105 46 -83 -74 61 79 -69 -139 -22 86 43 -35 -31 16 46 55 18 -59 -51 63 101 -33 -131 -34 89 26 -100 -78 35 76 38 3 -14 -4 50 69 -30 -117 -36 99 52 -97 -100 40 84 -10 -66 -19 42 68 56 -1 -61 -17 76 37 -108 -123 32 106 -5 -94 -20 75 59 -5 -28 -18 21 72 47 -66 -96 19 87 -33 -140 -47 97 77 -26 -38 24 55 42 4 -53 -59 31 89 -13 -126 -55 87 58 -81 -87 43 101 44 -13 -17 1 31 41 -33 -113 -50 86 66 -81 -100 43 108 8 -73 -18 57 63 27 -18 -57 -26 52 27 -103 -116 37 120 6 -90 -12 97 63 -25 -43 -15 21 51 19 -72 -89 23 85 -31 -128 -23 122 86 -39 -44 38 60 16 -30 -63 -49 29 69 -27 -115 -29 108 58 -85 -70 71 110 18 -43 -20 7 22 8 -57 -104 -19 97 53 -86 -69 83 112 -19 -84 0 73 45 -11 -46 -54 -7 46 -2 -107 -72 87 123 -19 -86 27 111 33 -65 -54 1 28 25 -18 -78 -48 60 71 -60 -103 42 144 46 -73 -33 61 43 -31 -64 -57 -15 51 44 -55 -82 43 123 9 -106 -21 111 76 -42 -61 -8 18 5 -27 -75 -61 49 107 2 -91 0 126 63 -83 -75 41 69 -4 -54 -47 -22 24 33 -44 -88 18 137 67 -80 -53 86 81 -52 -98 -25 30 22 -7 -46 -53 24 91 14 -95 -30 123 105 -55 -90 22 67 -19 -79 -61 -13 37 56 -3 -67 -1 115 68 -84 -85 68 105 -22 -96 -31 30 12 -28 -52 -47 27 106 52 -67 -43 95 95 -63 -121 1 80 9 -66 -49 -4 26 36 -11 -65 -7 117 96 -59 -91 47 95 -39 -123 -46 44 38 -6 -30 -28 22 82 39 -75 -55 90 114 -40 -119 -7 75 -3 -88 -59 9 48 53 12 -46 -7 96 70 -77 -109 39 107 -15 -112 -40 51 29 -29 -42 -20 37 95 52 -59 -53 73 88 -69 -138 -9 90 18 -75 -41 26 44 29 -8 -48 -2 103 79 -67 -101 35 88 -45 -132 -38 70 48 -12 -24 -1 38 70 20 -78 -54 81 93 -63 -126 3 86 -8 -95 -40 48 66 42 2 -32 4 81 40 -98 -104 49 100 -41 -116 -10 81 29 -41 -33 12 57 76 20 -71 -44 74 54 -102 -128 28 102 -2 -76 -12 65 53 11 -26 -37 20 90 28 -100 -83 61 68 -80 -120 18 104 40 -29 -11 28 48 40 -27 -90 -24 89 43 -106 -96 57 88 -42 -90 12 88 57 10 -22 -25 22 57 -27 -125 -55 92 64 -84 -86 59 97 -3 -56 -7 46 58 35 -36 -78 -2 73 -15 -137 -61 102 88 -47 -59 48 82 19 -32 -38 -14 42 56 -46 -113 -11 96 9 -120 -51 104 99 -16 -40 18 44 24 -18 -74 -67 37 80 -38 -118 1 118 34 -94 -39 81 85 3 -34 -30 -1 32 2 -94 -93 51 111 -19 -102 16 121 41 -67 -42 39 49 18 -30 -70 -35 52 30 -97 -91 73 133 -1 -80 18 95 29 -53 -54 -19 21 39 -18 -94 -38 88 58 -87 -78 84 127 1 -68 -2 47 14 -34 -67 -62 17 81 2 -99 -21 119 73 -79 -67 72 93 -8 -60 -31 -1 15 -2 -70 -82 38 121 14 -94 -2 125 58 -82 -69 33 50 -3 -44 -55 -25 46 38 -69 -81 67 143 11 -95 2 95 23 -81 -70 -9 25 28 -14 -69 -21 92 70 -71 -77 81 126 -14 -95 -11 51 3 -59 -65 -36 32 75 8 -77 -5 122 65 -91 -76 71 88 -36 -81 -22 18 13 -12 -57 -47 61 119 9 -91 8 120 29 -113 -73 46 47 -25 -53 -32 7 53 31 -62 -52 90 128 -25 -105 10 91 -11 -109 -61 22 36 17 -19 -41 17 99 41 -88 -55 100 96 -63 -106 13 57 -22 -73 -44 8 60 67 -11 -61 34 116 8 -126 -50 92 52 -78 -78 13 38 5 -27 -37 2 92 90 -41 -82 45 100 -41 -139 -30 77 27 -52 -38 11 44 49 -4 -65 -5 115 66 -94 -89 57 68 -75 -112 -5 67 35 -2 -18 -4 58 77 -30 -103 6 115 14 -125 -63 66 39 -62 -61 10 56 65 29 -42 -26 75 65 -89 -124 30 101 -23 -107 -16 69 33 -21 -29 -6 55 89 8 -93 -32 87 24 -129 -97 64 83 -27 -53 16 55 44 8 -47 -39 62 89 -48 -125 -3 93 -18 -123 -35 83 68 -2 -14 4 37 59 -6 -101 -52 87 61 -99 -100 51 86 -32 -75 11 71 60 22 -30 -43 33 64 -55 -138 -16 113 23 -102 -35 85 62 -23 -36 2 40 63 12 -84 -61 61 49 -103 -115 53 116 -1 -64 14 71 40 -9 -47 -43 34 70 -33 -123 -20 100 19 -113 -44 98 88 -7 -31 7 29 30 -16 -94 -62 68 71 -77 -98 54 109 -18 -82 10 83 48 -6 -38 -39 16 43 -50 -127 -12 122 43 -91 -30 101 73 -42 -53 6 37 35 -12 -79 -54 59 48 -90 -95 73 131 -3 -69 20 80 17 -44 -57 -34 30 52 -37 -105 4 114 17 -108 -21 119 79 -38 -44 12 27 2 -45 -86 -36 81 61 -77 -69 90 110 -41 -89 28 86 16 -43 -47 -24 21 22 -62 -95 34 134 21 -92 3 117 39 -81 -59 21 34 3 -38 -69 -15 72 26 -96 -48 120 110 -48 -70 46 69 -27 -79 -49 -4 37 29 -54 -67 59 108 -27 -103 31 129 24 -82 -39 31 12 -33 -63 -57 22 96 22 -84 -7 125 58 -96 -67 68 65 -39 -68 -28 9 25 -6 -72 -35 103 109 -47 -80 61 102 -42 -114 -22 48 18 -29 -44 -27 44 71 -28 -88 38 141 26 -106 -31 78 15 -87 -73 -4 36 40 -4 -52 7 108 47 -97 -56 99 81 -73 -90 15 40 -22 -56 -40 9 83 68 -43 -55 78 103 -59 -124 14 89 -9 -84 -35 26 30 11 -35 -42 59 120 7 -100 -4 105 3 -128 -66 53 44 -24 -34 -8 35 67 10 -78 -15 117 63 -100 -84 58 52 -77 -91 5 55 42 11 -29 -7 80 66 -77 -96 57 101 -53 -117 0 68 -4 -58 -27 25 70 69 -20 -66 35 97 -41 -142 -23 97 16 -89 -37 46 46 5 -24 -29 41 100 17 -105 -39 90 19 -129 -84 66 69 -19 -34 12 46 54 5 -70 -33 92 59 -99 -102 54 69 -70 -93 22 82 42 3 -18 1 61 44 -81 -104 42 97 -49 -120 11 93 4 -61 -11 47 66 44 -27 -63 23 74 -50 -144 -15 111 23 -90 -19 79 55 -12 -31 -13 38 73 -13 -110 -32 87 7 -131 -60 99 79 -31 -29 36 51 27 -24 -74 -21 78 32 -111 -79 82 69 -78 -75 63 98 24 -21 -15 10 43 1 -101 -82 67 82 -70 -95 59 108 -17 -70 12 65 46 2 -52 -52 35 45 -83 -119 43 125 -8 -86 25 99 25 -47 -35 2 38 35 -54 -95 14 89 -33 -122 10 137 46 -59 -12 56 37 -17 -58 -62 12 72 -19 -112 -9 117 26 -101 -22 108 70 -30 -39 -5 15 14 -46 -101 -16 105 38 -96 -27 119 68 -71 -53 50 58 -2 -42 -57 -14 48 -3 -107 -43 121 91 -68 -51 86 77 -46 -72 -13 24 27 -12 -78 -38 78 54 -90 -64 108 114 -38 -68 33 54 -20 -65 -59 -15 55 37 -71 -56 92 100 -63 -86 66 106 -18 -73 -19 16 6 -27 -74 -41 79 94 -45 -75 79 113 -42 -104 13 72 0 -55 -46 -16 35 28 -63 -66 83 132 -23 -91 41 97 -30 -106 -33 30 20 -8 -47 -37 58 82 -43 -87 62 135 -12 -104 -2 64 -13 -79 -57 -5 48 51 -29 -55 63 113 -30 -112 23 112 -5 -97 -32 32 10 -29 -51 -27 66 102 -15 -80 45 115 -30 -130 -18 78 8 -66 -39 8 36 31 -38 -55 66 127 -9 -107 12 96 -28 -124 -41 51 31 -12 -28 -12 55 78 -32 -88 43 124 -16 -123 -17 72 -12 -88 -42 29 58 46 -19 -42 53 100 -39 -127 9 108 -16 -112 -25 56 18 -37 -34 1 72 87 -22 -82 36 98 -50 -142 -11 90 5 -73 -19 41 46 16 -33 -37 67 103 -37 -115 18 89 -47 -127 -14 82 35 -19 -13 17 59 51 -53 -83 50 99 -53 -126 9 85 -25 -92 -8 65 59 24 -24 -25 57 63 -80 -118 39 97 -47 -109 19 83 7 -45 -12 34 71 47 -54 -68 52 61 -97 -126 41 100 -24 -68 24 70 33 -13 -42 -12 73 51 -89 -94 57 68 -89 -105 52 101 10 -30 9 37 46 -3 -85 -52 78 53 -102 -89 73 76 -65 -67 51 83 32 -13 -32 -1 53 -5 -121 -67 94 62 -91 -60 86 75 -35 -44 20 52 45 -16 -79 -25 71 -4 -133 -46 116 68 -66 -27 78 59 -17 -43 -32 22 58 -22 -112 -19 99 4 -119 -13 123 62 -41 -19 36 35 -3 -62 -82 16 85 -27 -114 17 124 6 -96 6 99 46 -27 -35 -18 24 17 -78 -102 47 115 -26 -92 51 118 -6 -80 -4 49 28 -14 -65 -52 43 44 -87 -86 90 124 -32 -69 56 80 -21 -67 -36 6 43 4 -84 -46 90 60 -93 -60 110 100 -44 -55 27 34 -20 -61 -70 -3 81 21 -94 -15 127 52 -98 -33 96 55 -48 -53 -14 13 11 -51 -87 28 125 17 -92 18 126 11 -103 -33 53 23 -31 -52 -38 35 57 -51 -84 70 139 -14 -90 34 86 -29 -94 -39 16 34 7 -56 -35 84 77 -73 -72 96 106 -56 -83 23 38 -35 -64 -49 12 79 34 -69 -14 121 54 -108 -56 89 50 -70 -63 6 21 4 -38 -57 40 126 19 -94 12 118 -4 -128 -39 64 17 -45 -40 -6 46 50 -42 -64 76 125 -33 -107 31 77 -52 -106 -20 41 32 3 -36 -5 88 59 -83 -64 98 81 -89 -88 39 40 -52 -63 -12 44 77 19 -60 9 111 14 -130 -41 97 23 -97 -48 40 31 -8 -31 -19 66 105 -19 -92 32 96 -55 -137 -4 80 -2 -51 -11 34 53 27 -53 -34 94 84 -86 -96 59 57 -92 -92 31 65 24 -10 -16 28 84 6 -106 -25 109 20 -126 -50 77 22 -69 -34 36 67 54 -16 -52 41 81 -65 -134 16 101 -31 -97 13 76 16 -26 -22 19 81 49 -76 -70 71 44 -121 -99 70 78 -37 -38 36 56 34 -21 -61 14 96 -3 -129 -31 96 -6 -119 -20 95 55 -10 -13 10 46 36 -73 -97 46 88 -69 -111 45 91 -34 -68 27 74 49 0 -49 -19 63 4 -131 -64 101 58 -90 -38 88 58 -30 -33 7 47 49 -37 -97 9 81 -52 -131 23 125 12 -61 21 69 28 -24 -57 -29 60 38 -98 -79 79 65 -92 -65 90 93 -11 -29 7 27 22 -48 -101 -3 99 -6 -112 4 122 15 -84 1 80 44 -13 -45 -34 32 24 -96 -91 80 103 -56 -66 83 89 -34 -59 3 33 29 -27 -88 -18 80 -3 -120 -5 139 48 -73 -5 75 23 -46 -61 -30 38 43 -65 -82 67 98 -61 -83 81 111 -20 -56 4 23 0 -48 -86 -13 96 28 -95 -4 134 36 -98 -20 83 35 -41 -49 -24 22 21 -72 -76 78 121 -40 -75 75 94 -50 -84 2 36 10 -32 -65 -6 82 11 -101 -2 143 50 -89 -18 76 9 -75 -61 -12 36 37 -49 -57 76 99 -63 -84 82 101 -47 -78 10 25 -20 -55 -60 14 98 26 -83 11 131 14 -118 -21 85 12 -69 -44 0 24 12 -58 -42 99 107 -55 -70 81 71 -87 -92 22 42 -8 -38 -35 26 79 -7 -90 30 138 6 -113 -5 77 -25 -96 -41 22 48 23 -41 -18 95 66 -93 -67 98 64 -90 -74 37 26 -40 -48 -18 55 90 -6 -73 46 107 -49 -131 15 85 -29 -79 -9 34 30 -7 -50 5 117 54 -96 -39 97 12 -132 -59 61 35 -27 -25 10 57 55 -48 -67 76 101 -71 -110 43 60 -74 -85 17 60 41 0 -31 26 93 -10 -123 -7 110 -10 -121 -14 74 1 -52 -19 35 78 50 -53 -43 82 39 -128 -87 82 54 -76 -44 50 52 6 -26 -23 59 90 -41 -108 30 79 -76 -123 34 90 -3 -34 13 46 51 -5 -79 -8 100 5 -129 -31 95 -2 -104 -12 82 55 5 -18 -4 58 29 -100 -83 79 64 -101 -70 83 59 -50 -34 35 64 49 -25 -70 24 67 -76 -130 38 110 -34 -74 47 79 10 -31 -23 21 69 -5 -112 -29 90 -14 -132 -9 120 37 -43 3 51 34 -9 -70 -44 69 44 -104 -71 93 53 -92 -41 92 70 -9 -26 -8 27 25 -77 -103 45 94 -60 -91 73 97 -35 -57 34 59 25 -30 -67 -4 60 -39 -127 14 132 8 -83 32 96 4 -56 -29 12 45 -2 -94 -43 87 21 -117 -22 134 59 -60 -12 55 23 -33 -68 -46 50 49 -79 -71 95 81 -81 -54 93 76 -31 -42 -5 15 4 -69 -87 45 108 -39 -84 76 109 -43 -78 32 55 -1 -44 -56 -1 53 -29 -106 25 143 13 -87 33 100 -16 -82 -27 17 27 -15 -77 -21 92 28 -104 -7 140 47 -84 -15 59 0 -61 -62 -21 55 43 -68 -43 109 73 -94 -50 102 55 -68 -52 9 13 -16 -62 -53 70 102 -44 -66 92 92 -80 -84 45 48 -36 -54 -29 20 45 -34 -76 65 134 -20 -91 51 82 -63 -99 -4 32 14 -24 -49 21 97 -2 -99 34 136 -8 -109 2 59 -33 -78 -37 20 65 23 -62 4 119 20 -119 -14 110 4 -100 -29 35 6 -31 -47 0 101 66 -73 -30 110 27 -129 -53 73 20 -63 -35 14 45 24 -50 -30 107 85 -85 -68 83 29 -116 -71 45 41 -4 -25 -7 64 67 -61 -72 85 88 -89 -93 56 38 -75 -59 20 59 53 -11 -41 58 86 -71 -114 56 83 -76 -86 36 49 -18 -36 -10 57 91 -11 -86 34 88 -75 -133 33 81 -35 -57 22 53 34 -14 -51 35 105 -20 -121 10 87 -62 -119 19 83 14 -21 1 35 65 -13 -97 1 104 -23 -131 2 89 -30 -82 14 72 52 7 -39 6 76 -17 -135 -22 107 -11 -110 10 87 7 -42 -6 39 72 19 -85 -28 84 -16 -144 -22 115 15 -69 13 71 32 -16 -45 -4 79 16 -117 -44 94 -2 -123 -9 110 38 -30 -1 33 41 -6 -89 -42 87 24 -122 -34 107 18 -88 -2 86 51 -6 -35 -15 47 0 -121 -57 105 42 -102 -11 112 29 -57 -15 40 49 6 -73 -50 65 14 -128 -42 126 55 -72 0 85 29 -39 -47 -14 51 18 -98 -56 95 33 -113 -21 126 55 -50 -12 35 22 -25 -82 -47 73 40 -101 -36 118 42 -92 -9 94 35 -35 -40 -14 28 -3 -104 -49 110 59 -91 -12 120 31 -79 -23 44 27 -18 -68 -40 60 20 -108 -27 137 59 -81 -3 88 8 -70 -49 -2 39 9 -81 -32 104 37 -107 -4 134 39 -78 -14 38 -4 -49 -71 -20 79 34 -86 -8 131 27 -105 -2 98 10 -65 -35 3 19 -19 -84 -8 125 44 -92 11 121 -6 -107 -14 51 4 -40 -50 -5 68 6 -93 14 146 22 -99 14 84 -35 -93 -29 24 34 -6 -63 15 111 4 -106 32 128 -17 -98 5 41 -29 -63 -41 23 86 8 -74 40 122 -33 -116 36 87 -42 -79 -5 24 10 -31 -51 50 122 -11 -91 52 95 -77 -111 27 51 -26 -43 -15 39 59 -29 -69 73 118 -55 -99 54 51 -90 -81 21 45 22 -18 -27 65 81 -62 -82 86 82 -94 -80 52 26 -60 -44 13 67 62 -33 -43 87 58 -116 -80 86 36 -92 -41 46 30 -9 -33 0 94 67 -82 -48 95 13 -140 -47 82 21 -48 -10 37 56 14 -63 -11 111 24 -125 -28 88 -27 -113 -5 74 36 -3 -17 24 78 -6 -112 -4 109 -29 -124 12 79 -28 -63 15 61 61 0 -61 19 81 -60 -135 31 95 -52 -78 47 64 -5 -29 -8 56 73 -42 -97 41 66 -108 -102 77 78 -39 -24 45 51 16 -47 -49 63 61 -98 -86 82 39 -108 -38 92 58 -10 -12 11 49 9 -103 -57 92 27 -119 -23 108 13 -74 6 71 48 -1 -53 -17 64 -25 -136 -11 118 -7 -89 39 94 -4 -40 -9 35 50 -28 -99 10 80 -64 -117 65 114 -26 -43 54 52 -5 -51 -53 32 59 -74 -96 72 77 -86 -54 101 76 -28 -26 13 24 -3 -91 -65 80 54 -100 -32 120 35 -84 -4 76 31 -25 -53 -21 45 -14 -120 -11 132 18 -91 39 106 -12 -67 -8 31 25 -32 -85 7 84 -45 -103 73 129 -31 -56 54 47 -37 -64 -42 29 50 -60 -76 80 85 -85 -49 112 65 -58 -35 19 12 -28 -80 -42 89 55 -87 -16 129 25 -100 -3 79 6 -53 -44 -5 36 -18 -95 20 139 6 -90 51 99 -47 -92 3 34 3 -42 -56 34 78 -51 -81 97 114 -63 -62 61 25 -73 -65 -11 43 36 -54 -36 105 62 -101 -26 120 27 -92 -26 32 -6 -46 -59 4 101 31 -82 24 124 -26 -118 22 75 -34 -67 -16 22 31 -33 -61 71 123 -40 -81 77 63 -102 -79 36 31 -16 -37 -13 67 55 -75 -36 125 55 -110 -35 73 -18 -95 -30 32 53 15 -48 16 113 -6 -118 25 107 -47 -102 18 40 -28 -47 -16 58 92 -21 -67 74 77 -105 -93 72 39 -72 -38 33 39 9 -42 -10 107 56 -101 -33 97 -19 -132 -16 74 10 -31 -7 35 69 -8 -86 33 111 -49 -119 40 59 -78 -71 35 62 33 -14 -23 66 59 -95 -81 92 41 -113 -44 77 14 -50 -15 41 78 30 -71 -12 91 -32 -144 5 99 -30 -70 33 61 14 -24 -29 51 86 -57 -101 55 56 -117 -77 85 58 -31 -11 35 53 15 -76 -37 91 17 -130 -28 100 -20 -94 23 85 36 -8 -24 21 58 -55 -121 34 94 -71 -84 75 67 -47 -29 40 61 32 -52 -55 61 18 -134 -52 115 29 -82 15 86 15 -32 -30 17 65 -22 -113 7 88 -69 -107 73 104 -24 -26 41 41 1 -66 -61 56 51 -104 -59 105 33 -96 3 104 35 -25 -25 4 36 -35 -117 1 111 -26 -96 65 101 -41 -52 39 52 8 -49 -59 35 37 -105 -66 118 69 -80 -1 100 15 -60 -34 12 40 -14 -98 -6 99 -33 -106 67 124 -25 -50 40 33 -26 -65 -53 43 56 -79 -57 112 56 -97 -13 108 27 -54 -27 6 18 -35 -97 6 118 -7 -89 68 109 -52 -73 42 45 -18 -52 -42 32 36 -85 -49 126 75 -85 -6 100 -4 -87 -33 18 26 -20 -73 15 101 -26 -95 79 122 -48 -67 44 22 -54 -65 -29 51 51 -64 -32 121 44 -111 -5 110 -3 -82 -19 17 2 -41 -65 40 118 -19 -79 81 89 -90 -78 52 30 -48 -45 -10 44 23 -75 -10 138 42 -104 11 93 -45 -104 -8 35 14 -26 -42 52 89 -54 -75 101 83 -94 -59 58 0 -77 -45 18 67 29 -60 9 120 -13 -122 28 96 -54 -87 15 29 -12 -41 -20 78 91 -56 -51 100 31 -134 -43 78 -2 -62 -14 31 49 -4 -64 42 119 -31 -110 50 60 -102 -82 44 45 -2 -21 0 78 43 -90 -25 117 4 -129 -6 72 -41 -73 9 58 60 -7 -47 59 77 -93 -96 82 47 -101 -39 65 21 -29 -23 29 91 23 -92 5 94 -66 -133 39 79 -44 -39 38 53 21 -39 -32 84 53 -111 -53 91 -17 -124 2 90 22 -18 2 42 61 -41 -94 49 83 -94 -89 77 37 -80 -21 67 59 15 -40 -8 73 -21 -137 4 107 -44 -90 58 73 -26 -33 15 60 47 -65 -67 68 17 -140 -33 118 17 -66 28 70 19 -32 -48 28 72 -62 -109 58 63 -105 -50 104 62 -27 -6 29 36 -17 -98 -17 96 -26 -119 45 102 -53 -58 68 71 3 -34 -30 37 12 -118 -54 113 27 -100 26 110 -9 -56 8 44 31 -43 -82 31 56 -99 -76 116 71 -70 1 81 13 -46 -49 -1 56 -24 -107 23 100 -62 -81 97 91 -41 -31 29 17 -26 -86 -40 86 19 -105 16 130 -24 -84 54 78 -17 -45 -28 16 17 -87 -65 105 68 -88 0 121 1 -84 -3 42 9 -41 -68 17 69 -63 -77 111 100 -71 -24 85 8 -75 -49 3 43 -8 -86 20 112 -37 -91 88 100 -58 -52 32 8 -40 -70 -25 80 39 -85 16 129 -19 -104 44 77 -41 -62 -14 16 9 -66 -43 108 75 -86 -6 118 -11 -110 -1 47 -8 -45 -42 32 67 -51 -64 112 92 -89 -36 84 -10 -97 -36 23 38 -7 -57 40 106 -44 -88 88 82 -86 -58 45 2 -57 -49 8 85 31 -72 30 119 -46 -114 53 65 -68 -58 16 25 0 -49 -8 116 51 -97 8 107 -53 -122 21 53 -25 -39 -5 54 51 -57 -36 118 48 -116 -20 83 -44 -103 0 50 31 -12 -27 64 77 -78 -71 101 35 -120 -30 64 -16 -62 -12 48 78 0 -62 57 80 -103 -95 81 33 -91 -22 53 22 -15 -32 33 103 -10 -101 40 71 -109 -93 71 45 -41 -11 36 56 9 -71 6 109 -29 -126 33 67 -87 -69 60 60 10 -16 5 73 12 -115 -15 107 -37 -116 38 69 -47 -40 36 68 42 -43 -35 75 4 -142 -19 109 -25 -83 45 71 -6 -30 -3 62 56 -80 -66 81 -1 -141 -3 113 0 -43 34 54 22 -43 -59 56 57 -105 -67 98 8 -109 15 101 26 -19 -7 29 38 -71 -97 64 63 -107 -42 109 19 -71 14 68 38 -20 -61 13 53 -89 -102 90 74 -84 -7 101 20 -47 -17 26 49 -31 -98 26 73 -93 -79 114 72 -57 1 64 17 -39 -65 -3 71 -40 -109 58 89 -83 -45 108 56 -40 -19 15 19 -37 -104 6 102 -40 -86 90 84 -72 -32 71 33 -26 -55 -18 47 -32 -113 45 127 -40 -57 93 53 -68 -41 19 31 -13 -81 -15 89 -28 -103 78 122 -48 -42 63 20 -55 -59 -18 58 6 -91 22 121 -39 -85 90 81 -56 -43 14 9 -30 -80 -14 106 13 -92 58 114 -63 -73 62 39 -46 -51 -16 37 0 -91 15 139 -5 -88 69 71 -81 -68 24 22 -12 -56 -14 88 8 -98 50 134 -41 -79 53 24 -74 -59 -1 51 25 -66 11 123 -17 -106 64 90 -67 -64 25 12 -35 -57 -3 104 35 -82 40 114 -65 -102 56 42 -63 -43 6 35 6 -67 15 133 -1 -99 52 72 -99 -80 41 28 -18 -31 8 83 13 -90 39 122 -56 -98 52 27 -89 -47 29 55 23 -46 18 108 -28 -115 57 80 -91 -66 48 15 -40 -32 25 94 23 -80 34 93 -90 -108 67 42 -73 -26 41 38 -1 -48 31 114 -29 -106 55 54 -119 -65 70 31 -25 -10 34 69 -11 -87 46 96 -89 -90 74 15 -95 -16 64 51 7 -34 33 80 -70 -108 74 55 -110 -36 81 7 -47 -2 52 73 -14 -76 47 54 -125 -77 98 23 -78 13 69 20 -22 -33 49 75 -76 -86 78 17 -132 -8 103 14 -30 18 49 37 -54 -72 70 47 -118 -38 102 -18 -88 37 82 21 -18 -21 44 28 -113 -62 103 6 -111 33 94 -26 -41 32 56 29 -58 -52 66 -6 -141 4 123 -24 -59 68 61 -21 -40 -9 57 15 -110 -24 97 -48 -106 78 99 -31 -18 40 30 -19 -82 -22 84 -25 -115 54 95 -75 -42 92 53 -27 -31 -3 33 -41 -113 30 105 -61 -61 109 51 -73 -9 53 24 -28 -71 4 59 -78 -86 110 79 -76 4 97 -3 -62 -27 18 37 -54 -80 70 58 -103 -12 138 20 -68 20 39 -22 -65 -57 48 53 -85 -27 130 7 -101 46 92 -29 -51 -7 15 -7 -85 -34 116 29 -93 52 111 -57 -71 45 33 -31 -56 -23 55 -1 -100 46 137 -35 -66 83 34 -88 -49 14 28 -14 -70 24 101 -47 -77 112 77 -87 -27 52 -18 -68 -48 24 74 -30 -60 101 73 -105 -21 105 -8 -83 -11 19 -2 -48 -45 91 84 -78 -10 122 -25 -118 20 54 -34 -49 -12 44 33 -71 -2 139 7 -104 45 64 -91 -73 27 34 3 -39 8 101 -4 -99 65 101 -83 -71 58 -3 -74 -33 32 73 9 -58 64 92 -97 -73 97 13 -99 -13 41 0 -32 -27 69 92 -61 -49 103 -4 -141 -2 75 -30 -48 12 48 33 -51 -20 119 22 -124 13 76 -86 -87 46 50 0 -20 14 83 4 -105 31 101 -83 -89 67 18 -75 -17 51 66 10 -51 41 77 -97 -92 91 25 -104 -1 69 1 -30 -8 62 75 -62 -61 85 -6 -147 1 96 -26 -43 40 53 19 -50 -22 94 8 -127 8 82 -84 -79 75 61 -12 -7 24 61 -19 -105 27 87 -90 -81 88 25 -80 5 74 47 -8 -46 30 48 -111 -80 102 20 -104 28 89 -14 -33 10 55 39 -76 -51 78 -28 -135 37 108 -38 -30 67 43 -17 -52 -9 74 -25 -120 38 78 -97 -48 111 47 -33 0 30 27 -54 -91 49 68 -103 -39 117 7 -82 40 77 8 -36 -37 35 9 -120 -30 121 -6 -85 76 81 -48 -33 29 40 -7 -84 -16 79 -59 -99 98 94 -65 -5 78 3 -54 -47 14 52 -60 -81 90 48 -108 14 126 -1 -53 15 23 -14 -78 -53 83 28 -104 36 122 -52 -65 75 47 -41 -43 -10 31 -34 -100 50 118 -61 -42 115 24 -89 -12 38 6 -43 -61 40 54 -93 -23 146 24 -89 42 56 -56 -69 -14 40 19 -76 -1 119 -24 -94 89 84 -73 -37 33 -6 -52 -64 23 95 -31 -62 111 58 -109 -7 89 -24 -66 -15 18 13 -62 -30 123 48 -95 37 98 -76 -86 36 24 -29 -45 0 75 -7 -85 79 113 -81 -52 79 -16 -96 -24 32 39 -23 -41 86 65 -101 -13 123 -26 -101 23 27 -47 -48 -1 85 41 -73 31 110 -72 -99 76 30 -83 -27 32 22 -22 -45 69 106 -66 -52 103 -16 -132 2 60 -19 -33 3 59 38 -73 -2 125 -23 -114 47 43 -98 -46 47 47 6 -31 38 88 -64 -86 94 34 -123 -15 66 -30 -49 9 67 64 -47 -26 98 -20 -140 28 79 -71 -48 53 33 -10 -33 31 101 -29 -98 64 37 -134 -37 90 4 -37 16 52 39 -52 -45 96 17 -133 5 80 -76 -67 66 58 5 -17 14 71 -38 -116 53 71 -109 -44 92 -1 -58 17 65 51 -32 -54 64 7 -144 -8 108 -43 -63 72 51 -22 -27 15 75 -14 -109 31 65 -115 -57 113 31 -46 26 51 19 -49 -59 65 33 -123 -14 104 -52 -77 80 72 -10 -19 8 43 -36 -113 33 88 -90 -48 113 17 -71 23 65 25 -38 -55 44 12 -130 -11 127 -25 -68 83 56 -43 -31 16 47 -19 -99 26 71 -99 -49 133 38 -61 29 50 -11 -60 -52 52 30 -108 -2 117 -42 -75 94 70 -39 -23 9 18 -47 -99 41 90 -78 -33 128 10 -85 30 60 -11 -50 -40 36 4 -110 16 137 -30 -59 97 41 -78 -32 21 25 -35 -77 47 67 -96 -20 143 14 -78 37 40 -47 -65 -27 57 16 -89 36 117 -62 -62 107 39 -76 -17 17 -4 -56 -63 75 77 -80 2 129 -31 -95 47 43 -44 -49 -10 42 -14 -84 67 124 -64 -41 103 -8 -104 -11 33 5 -41 -37 77 43 -97 28 135 -42 -79 55 10 -78 -45 15 62 -6 -59 80 82 -103 -28 112 -20 -92 10 23 -28 -54 -7 103 36 -83 52 97 -99 -74 75 6 -68 -19 28 37 -34 -41 110 67 -104 2 90 -79 -97 36 35 -14 -28 19 86 -17 -85 83 80 -111 -40 73 -39 -82 5 53 47 -29 -13 104 -2 -125 40 83 -91 -59 56 7 -39 -21 51 92 -33 -60 93 9 -145 2 82 -47 -47 37 45 9 -48 19 112 -35 -103 67 26 -130 -19 81 9 -21 8 56 43 -78 -28 110 -28 -123 47 50 -87 -26 67 53 6 -36 40 64 -102 -73 103 -6 -110 36 67 -31 -26 30 75 23 -84 10 75 -103 -95 97 30 -73 26 67 14 -32 -26 69 34 -116 -16 90 -81 -90 88 60 -29 4 39 41 -43 -85 58 50 -122 -22 107 -40 -69 66 67 4 -29 -7 54 -45 -122 55 76 -98 -17 109 -2 -49 21 52 27 -63 -49 70 -34 -132 60 103 -63 -11 86 16 -40 -36 28 48 -80 -69 93 -4 -116 60 108 -30 -20 38 20 -32 -86 9 82 -74 -68 113 24 -94 42 88 -12 -39 -17 28 -16 -113 9 117 -51 -58 116 36 -77 5 49 9 -50 -58 46 17 -116 21 137 -35 -51 86 27 -66 -41 13 40 -48 -78 79 47 -108 24 133 -24 -55 38 13 -46 -73 -6 82 -29 -77 104 63 -103 11 97 -21 -58 -12 15 -7 -87 -4 124 -13 -76 104 54 -101 -17 52 -7 -47 -44 39 36 -90 5 145 -16 -77 78 26 -90 -43 19 30 -26 -58 72 66 -97 4 132 -31 -82 39 13 -61 -56 9 80 -6 -66 93 70 -112 -10 97 -36 -74 6 19 -10 -62 11 123 -5 -80 91 46 -122 -27 61 -19 -48 -17 47 36 -72 10 136 -28 -96 71 19 -111 -30 43 25 -16 -28 77 56 -100 2 121 -53 -95 51 10 -72 -29 37 74 -6 -49 90 44 -130 -9 94 -58 -70 36 25 -19 -36 34 107 -28 -78 88 14 -141 -5 76 -32 -36 23 54 17 -64 25 112 -64 -90 81 -5 -119 6 67 17 -14 1 75 19 -108 21 101 -90 -78 76 1 -69 12 63 55 -28 -31 84 -6 -140 27 85 -85 -40 75 18 -28 -13 56 72 -67 -57 89 -36 -138 47 76 -50 -9 55 40 -17 -59 47 68 -107 -53 95 -45 -98 64 70 -7 -8 22 54 -39 -102 59 57 -119 -15 102 -35 -55 53 62 14 -46 -8 65 -73 -112 87 48 -99 24 89 -18 -33 13 58 13 -96 -8 76 -93 -82 115 40 -61 38 61 -3 -50 -34 64 1 -119 29 86 -92 -33 117 31 -35 6 30 6 -89 -53 94 -12 -108 76 78 -78 -5 81 21 -33 -45 22 17 -118 -24 128 -25 -68 97 48 -66 -15 32 27 -49 -73 60 24 -121 30 133 -35 -37 73 13 -56 -52 12 54 -66 -63 108 13 -104 68 99 -46 -31 25 4 -47 -83 39 81 -81 -18 132 -17 -83 63 49 -43 -48 -8 34 -47 -84 99 82 -89 23 107 -54 -70 27 24 -22 -66 6 78 -60 -55 136 45 -91 35 51 -65 -62 -4 48 -1 -75 58 95 -90 -21 124 -13 -80 17 14 -39 -64 -2 99 -8 -69 104 55 -118 1 79 -40 -61 -4 27 -1 -72 35 130 -49 -53 107 -9 -118 6 40 -18 -42 -8 77 2 -86 81 98 -97 -31 76 -51 -83 1 44 29 -48 15 110 -44 -88 102 34 -109 -3 41 -37 -48 -2 86 40 -73 47 90 -109 -63 91 -18 -77 10 35 11 -46 8 120 -8 -96 73 32 -134 -19 66 -12 -30 7 66 29 -81 28 112 -81 -78 81 -21 -97 14 59 30 -23 -3 91 -17 -116 61 63 -115 -25 70 -25 -44 17 74 46 -67 6 88 -92 -100 89 13 -85 22 56 5 -30 -1 94 4 -113 40 51 -132 -35 95 1 -29 28 54 20 -75 -2 101 -67 -99 83 7 -100 27 78 19 -18 -3 65 -18 -125 41 73 -107 -28 97 -16 -46 33 63 29 -64 -14 73 -84 -105 100 33 -85 39 73 -14 -33 0 68 -6 -112 32 60 -123 -25 120 3 -36 41 42 -8 -72 -7 83 -66 -91 97 17 -99 47 90 -5 -25 -1 39 -38 -114 46 75 -101 -8 116 -24 -53 52 48 -6 -65 -8 57 -86 -81 120 32 -81 59 71 -42 -40 8 43 -30 -97 50 52 -115 10 133 -21 -40 52 18 -44 -71 7 68 -72 -56 120 0 -94 76 78 -42 -31 6 14 -56 -86 75 62 -96 34 116 -58 -49 63 19 -41 -56 12 40 -92 -29 141 1 -74 85 41 -82 -32 21 23 -49 -58 82 25 -106 60 120 -64 -31 59 -19 -69 -44 38 50 -77 2 126 -45 -75 103 30 -78 -15 15 -9 -66 -31 108 19 -85 85 76 -109 -22 67 -22 -54 -20 39 14 -84 41 131 -58 -45 100 -25 -103 3 30 -1 -50 0 97 -26 -76 114 53 -109 9 45 -63 -60 6 63 15 -62 67 83 -107 -22 106 -46 -81 25 13 -31 -45 39 103 -38 -44 113 -20 -126 39 44 -60 -29 26 44 -24 -48 103 58 -111 18 73 -102 -61 55 20 -18 -18 58 61 -86 -9 121 -55 -95 66 0 -86 -4 56 53 -26 -19 102 -20 -125 63 53 -106 -15 58 -15 -33 6 86 39 -86 31 74 -122 -61 93 -16 -57 34 47 11 -49 21 105 -59 -88 86 -18 -122 35 69 -11 -11 27 66 -29 -88 74 39 -131 4 78 -69 -39 63 55 3 -40 43 46 -123 -37 106 -56 -78 79 30 -41 1 54 59 -57 -51 82 -49 -130 74 63 -70 16 69 12 -36 -23 73 6 -121 31 64 -115 -18 112 10 -24 23 42 -5 -93 4 87 -91 -63 109 -10 -76 62 67 1 -35 -1 47 -75 -96 97 26 -102 59 80 -50 -17 43 41 -31 -78 47 19 -134 25 122 -47 -20 83 11 -46 -36 33 35 -100 -18 102 -66 -65 121 43 -50 16 31 -11 -81 -34 88 -33 -89 103 47 -94 37 85 -17 -40 -14 31 -40 -104 71 82 -93 25 114 -48 -51 41 26 -30 -72 23 49 -101 -12 144 -20 -56 85 14 -71 -37 19 33 -69 -37 110 -20 -87 107 64 -76 2 31 -28 -70 -35 80 9 -87 85 79 -102 6 92 -34 -54 -6 18 -26 -85 58 106 -76 -1 120 -51 -80 42 19 -38 -50 19 59 -73 -21 146 -7 -83 75 14 -96 -29 27 27 -41 -25 108 -1 -95 96 68 -100 -11 41 -43 -59 -10 78 23 -74 76 83 -113 -14 89 -53 -65 16 19 -19 -54 65 104 -74 -15 109 -67 -97 54 17 -46 -22 35 53 -60 -14 136 -21 -98 72 5 -112 -10 47 20 -27 -1 99 -13 -100 87 47 -120 -1 52 -53 -43 26 78 14 -63 72 51 -133 -8 90 -70 -55 48 18 -21 -27 72 76 -88 -9 93 -96 -89 79 10 -46 15 52 34 -61 1 114 -59 -94 82 -14 -112 29 63 7 -17 18 76 -50 -91 93 11 -127 33 55 -66 -15 57 64 -13 -50 73 4 -142 29 81 -86 -18 76 3 -26 -1 72 28 -103 17 65 -127 -43 108 -10 -36 47 47 -4 -65 26 75 -102 -54 100 -51 -82 84 57 -17 -5 32 37 -90 -52 103 -40 -99 88 32 -74 27 69 26 -42 -28 65 -58 -118 88 47 -92 47 79 -31 -28 22 54 -33 -92 60 16 -131 42 110 -48 -5 67 10 -46 -51 52 21 -119 25 90 -92 -14 116 9 -36 10 24 -21 -103 17 89 -88 -22 124 -28 -58 69 41 -28 -50 7 32 -103 -34 132 -21 -62 105 24 -70 -4 34 12 -75 -31 85 -55 -79 128 48 -75 44 43 -48 -61 -6 58 -42 -71 108 22 -100 76 83 -60 -21 23 -5 -70 -54 90 22 -92 83 80 -98 2 77 -25 -53 -21 35 -21 -90 86 94 -89 25 96 -70 -58 31 16 -35 -57 51 48 -98 37 135 -63 -38 73 -31 -78 -21 42 25 -71 37 107 -83 -29 122 -28 -77 26 4 -44 -57 41 92 -59 -8 127 -54 -90 74 10 -70 -19 26 18 -65 6 134 -32 -67 102 -15 -116 17 34 -22 -36 19 82 -46 -46 130 3 -109 51 16 -95 -26 39 44 -28 -14 110 -20 -105 90 35 -112 3 38 -39 -40 21 98 -4 -63 96 15 -138 29 58 -75 -24 39 30 -29 -26 108 26 -108 52 43 -131 -16 69 -12 -22 19 71 -5 -84 80 55 -127 4 65 -88 -39 58 47 -2 -26 74 21 -127 30 78 -108 -29 73 -25 -35 25 75 23 -74 44 49 -139 -20 97 -54 -37 64 30 -20 -28 68 48 -112 1 75 -117 -48 100 5 -26 30 51 3 -84 29 74 -115 -34 93 -62 -54 79 49 -8 -22 40 28 -122 -12 100 -82 -50 102 -5 -46 35 59 17 -75 6 57 -123 -45 120 -28 -49 82 32 -34 -27 40 43 -103 -26 90 -88 -61 118 21 -40 37 39 -14 -81 7 75 -96 -45 114 -41 -64 93 46 -28 -20 21 12 -109 -22 110 -60 -53 119 2 -62 40 46 -7 -69 -2 52 -103 -41 135 -16 -55 92 23 -57 -23 30 23 -89 -20 96 -71 -55 135 18 -59 43 22 -41 -72 8 69 -80 -27 126 -36 -66 103 31 -54 -14 13 -7 -95 -1 116 -51 -38 131 -13 -81 47 30 -36 -57 10 45 -89 -14 144 -27 -56 99 -5 -87 -11 28 4 -73 9 95 -74 -32 140 -14 -72 49 2 -67 -50 30 61 -69 4 127 -60 -57 107 -7 -76 3 13 -22 -70 37 109 -62 -13 124 -57 -83 60 6 -54 -30 35 29 -78 31 132 -65 -42 97 -50 -90 19 29 -10 -45 48 76 -89 4 128 -66 -65 62 -30 -72 -9 58 40 -60 46 95 -104 -29 104 -55 -70 35 8 -32 -32 76 75 -84 26 91 -112 -56 78 -27 -47 16 50 5 -61 74 86 -108 -3 76 -103 -59 60 21 -17 -10 75 24 -100 56 78 -121 -19 66 -63 -44 41 65 6 -45 79 24 -136 31 71 -102 -19 64 -11 -30 13 91 6 -87 69 19 -147 22 74 -58 -8 54 35 -30 -30 96 -4 -119 60 23 -126 21 80 -7 -9 29 63 -51 -76 94 -9 -123 63 36 -81 18 72 32 -30 -10 73 -72 -102 99 0 -98 67 50 -39 -5 49 56 -65 -44 81 -77 -99 106 21 -59 54 49 -14 -49 19 68 -94 -53 98 -66 -74 106 37 -29 17 36 0 -98 2 87 -100 -35 115 -40 -48 82 43 -19 -39 27 10 -128 11 106 -81 -11 110 -23 -42 29 44 -20 -87 39 27 -130 36 116 -59 0 79 -12 -52 -25 52 -17 -103 70 45 -111 54 105 -42 -13 30 0 -68 -60 84 -5 -95 101 50 -94 46 71 -31 -44 -3 28 -76 -59 124 6 -78 105 33 -84 9 37 -10 -66 -12 71 -74 -44 145 -3 -65 78 8 -74 -32 25 23 -81 11 107 -76 -28 133 -20 -62 33 0 -55 -61 49 63 -85 38 111 -89 -26 93 -31 -59 -6 22 -29 -74 88 77 -93 51 82 -102 -32 49 -11 -48 -21 69 -11 -77 116 60 -104 45 39 -94 -40 25 33 -39 -19 111 -24 -84 114 17 -103 23 15 -55 -43 34 81 -47 -11 122 -60 -86 91 -12 -81 7 26 -5 -53 57 106 -80 -7 100 -93 -75 65 -4 -41 -1 60 19 -78 71 86 -114 -1 65 -94 -47 46 37 -12 -18 93 5 -106 79 44 -122 11 42 -57 -27 42 80 -22 -37 103 -40 -121 79 13 -90 25 44 -7 -31 37 96 -68 -44 97 -80 -96 82 12 -42 20 54 20 -71 41 85 -113 -27 81 -89 -50 75 37 -6 -9 67 2 -118 52 56 -126 9 72 -57 -15 58 62 -22 -44 79 -40 -129 78 33 -93 44 59 -21 -23 33 73 -72 -58 87 -73 -96 102 24 -44 40 47 -3 -69 25 66 -114 -27 96 -80 -40 102 26 -19 2 44 -19 -114 49 55 -119 32 88 -64 -6 69 31 -38 -41 59 -49 -117 97 38 -87 68 60 -43 -18 31 40 -79 -46 88 -74 -71 129 19 -48 56 29 -35 -66 27 44 -111 4 101 -85 -14 117 -3 -35 8 20 -45 -94 70 43 -105 67 82 -83 12 67 -8 -52 -23 48 -64 -78 125 15 -75 95 34 -74 -9 30 5 -79 -6 83 -84 -26 144 -21 -48 68 -8 -65 -44 43 22 -93 56 85 -103 27 105 -51 -36 19 -3 -62 -51 99 13 -83 108 38 -104 40 47 -47 -45 6 35 -75 -15 139 -29 -53 108 -25 -90 17 24 -22 -58 45 58 -96 40 123 -79 -23 65 -54 -67 -2 56 -9 -58 104 30 -109 74 59 -95 -9 23 -30 -56 14 106 -35 -35 123 -42 -96 70 1 -68 -7 34 11 -68 57 108 -90 -1 87 -98 -59 52 3 -30 -10 81 5 -83 101 48 -119 32 31 -90 -22 44 47 -34 2 107 -61 -75 110 -32 -94 45 9 -43 -14 68 64 -77 32 79 -129 -31 85 -57 -37 40 33 -23 -27 105 14 -110 70 11 -132 24 57 -21 -8 38 61 -67 -25 114 -69 -83 84 -37 -75 47 58 12 -34 56 37 -129 16 79 -106 -12 74 -30 -25 39 76 -21 -63 82 -34 -132 76 35 -77 39 55 -5 -38 30 78 -92 -39 88 -95 -62 103 10 -24 32 50 -16 -84 60 35 -129 35 63 -93 14 83 17 -26 -1 59 -78 -85 107 -27 -87 95 22 -53 25 57 15 -77 14 46 -132 -5 115 -58 -7 86 -2 -41 -12 61 -30 -102 75 4 -115 83 74 -46 19 40 -5 -80 -10 81 -87 -42 120 -48 -46 97 27 -32 -17 29 -24 -113 60 65 -103 55 86 -70 -4 52 10 -60 -35 63 -70 -71 134 5 -61 89 17 -64 -22 31 8 -95 27 77 -107 25 124 -48 -17 45 -17 -66 -40 73 -19 -80 113 19 -93 83 46 -58 -20 11 -4 -92 16 113 -69 -3 122 -62 -51 57 -1 -51 -40 52 -13 -89 110 67 -91 61 43 -89 -30 24 16 -63 1 103 -68 -29 137 -32 -63 49 -20 -66 -34 63 27 -77 85 64 -115 42 69 -79 -28 19 -2 -62 -1 120 -34 -43 122 -44 -96 60 3 -52 -20 45 18 -80 77 95 -104 23 60 -105 -39 39 16 -35 -4 99 -40 -63 125 -19 -96 52 -10 -72 -10 60 43 -59 57 76 -123 7 83 -88 -32 40 -5 -37 4 111 -15 -69 103 -37 -120 64 17 -55 5 49 22 -65 53 93 -109 -5 71 -110 -38 66 14 -17 8 84 -35 -78 108 -20 -114 62 3 -74 18 67 35 -51 40 62 -130 -9 90 -90 -22 69 -9 -27 20 90 -22 -75 87 -44 -125 79 27 -57 35 52 5 -59 44 70 -120 -5 74 -111 -18 91 3 -13 23 59 -53 -79 96 -28 -109 85 8 -72 48 62 11 -46 30 34 -136
0.00000 0.04991 0.09963 0.14917 0.19852 0.24770 0.29670 0.34552 0.39417 0.44265 0.49096 0.53910 0.58708 0.63488 0.68253 0.73002 0.77734 0.82451 0.87152 0.91837 0.96507 1.01162 1.05802 1.10427 1.15037 1.19633 1.24214 1.28781 1.33333 1.37872 1.42396 1.46907 1.51404 1.55887 1.60357 1.64814 1.69257 1.73687 1.78105 1.82509 1.86901 1.91280 1.95646 2.00000 2.04342 2.08671 2.12988 2.17294 2.21587 2.25869 2.30139 2.34397 2.38643 2.42879 2.47103 2.51315 2.55517 2.59707 2.63886 2.68055 2.72213 2.76360 2.80496 2.84621 2.88737 2.92841 2.96936 3.01020 3.05094 3.09158 3.13212 3.17256 3.21290 3.25314 3.29329 3.33333 3.37329 3.41314 3.45290 3.49257 3.53215 3.57163 3.61102 3.65032 3.68953 3.72865 3.76767 3.80661 3.84546 3.88423 3.92291 3.96150 4.00000 4.03842 4.07675 4.11500 4.15317 4.19125 4.22925 4.26717 4.30501 4.34276 4.38044 4.41804 4.45555 4.49299 4.53035 4.56763 4.60483 4.64196 4.67901 4.71598 4.75288 4.78970 4.82645 4.86313 4.89973 4.93625 4.97271 5.00909 5.04540 5.08164 5.11780 5.15390 5.18993 5.22588 5.26177 5.29758 5.33333 5.36901 5.40463 5.44017 5.47565 5.51106 5.54640 5.58168 5.61689 5.65204 5.68712 5.72214 5.75709 5.79198 5.82681 5.86157 5.89627 5.93091 5.96549 6.00000 6.03445 6.06884 6.10317 6.13744 6.17165 6.20580 6.23989 6.27392 6.30789 6.34181 6.37566 6.40946 6.44320 6.47688 6.51050 6.54407 6.57758 6.61103 6.64443 6.67777 6.71106 6.74429 6.77747 6.81059 6.84366 6.87668 6.90964 6.94254 6.97539 7.00820 7.04094 7.07364 7.10628 7.13887 7.17141 7.20390 7.23633 7.26872 7.30105 7.33333 7.36557 7.39775 7.42988 7.46197 7.49400 7.52598 7.55792 7.58981 7.62164 7.65343 7.68518 7.71687 7.74852 7.78012 7.81167 7.84317 7.87463 7.90604 7.93741 7.96873 8.00000 8.03123 8.06241 8.09354 8.12464 8.15568 8.18668 8.21764 8.24855 8.27942 8.31024 8.34102 8.37176 8.40245 8.43310 8.46371 8.49427 8.52480 8.55527 8.58571 8.61610 8.64646 8.67677 8.70703 8.73726 8.76745 8.79759 8.82769 8.85776 8.88778 8.91776 8.94770 8.97760 9.00746 9.03728 9.06706 9.09681 9.12651 9.15617 9.18579 9.21538 9.24493 9.27443 9.30390 9.33333 9.36273 9.39208 9.42140 9.45068 9.47992 9.50912 9.53829 9.56742 9.59651 9.62557 9.65459 9.68357 9.71251 9.74142 9.77030 9.79914 9.82794 9.85670 9.88543 9.91413 9.94279 9.97141 10.00000 10.02855 10.05707 10.08556 10.11401 10.14242 10.17080 10.19915 10.22746 10.25574 10.28399 10.31220 10.34037 10.36852 10.39663 10.42471 10.45275 10.48076 10.50874 10.53669 10.56460 10.59248 10.62033 10.64814 10.67592 10.70368 10.73139 10.75908 10.78674 10.81436 10.84195 10.86951 10.89704 10.92454 10.95201 10.97944 11.00685 11.03422 11.06157 11.08888 11.11616 11.14341 11.17063 11.19783 11.22499 11.25212 11.27922 11.30629 11.33333 11.36035 11.38733 11.41428 11.44121 11.46810 11.49497 11.52180 11.54861 11.57539 11.60214 11.62886 11.65555 11.68222 11.70885 11.73546 11.76204 11.78859 11.81511 11.84161 11.86808 11.89452 11.92093 11.94731 11.97367 12.00000 12.02630 12.05258 12.07882 12.10505 12.13124 12.15741 12.18355 12.20966 12.23575 12.26181 12.28784 12.31385 12.33983 12.36578 12.39171 12.41761 12.44349 12.46934 12.49516 12.52096 12.54673 12.57248 12.59820 12.62390 12.64957 12.67521 12.70083 12.72643 12.75200 12.77754 12.80306 12.82856 12.85403 12.87947 12.90489 12.93029 12.95566 12.98101 13.00633 13.03163 13.05690 13.08215 13.10738 13.13258 13.15776 13.18291 13.20804 13.23315 13.25823 13.28329 13.30832 13.33333 13.35832 13.38329 13.40823 13.43315 13.45804 13.48291 13.50776 13.53259 13.55739 13.58217 13.60693 13.63166 13.65638 13.68107 13.70573 13.73038 13.75500 13.77960 13.80418 13.82873 13.85326 13.87778 13.90226 13.92673 13.95118 13.97560 14.00000 14.02438 14.04874 14.07307 14.09739 14.12168 14.14595 14.17020 14.19443 14.21864 14.24282 14.26699 14.29113 14.31526 14.33936 14.36344 14.38750 14.41154 14.43555 14.45955 14.48353 14.50748 14.53142 14.55533 14.57923 14.60310 14.62696 14.65079 14.67460 14.69839 14.72217 14.74592 14.76965 14.79336 14.81706 14.84073 14.86438 14.88801 14.91163 14.93522 14.95879 14.98235 15.00588 15.02940 15.05289 15.07637 15.09982 15.12326 15.14668 15.17008 15.19346 15.21682 15.24016 15.26348 15.28678 15.31007 15.33333 15.35658 15.37981 15.40302 15.42621 15.44938 15.47253 15.49566 15.51878 15.54188 15.56496 15.58802 15.61106 15.63408 15.65709 15.68007 15.70304 15.72599 15.74893 15.77184 15.79474 15.81761 15.84048 15.86332 15.88614 15.90895 15.93174 15.95451 15.97726 16.00000 16.02272 16.04542 16.06810 16.09077 16.11342 16.13605 16.15866 16.18126 16.20384 16.22640 16.24894 16.27147 16.29398 16.31647 16.33895 16.36141 16.38385 16.40628 16.42869 16.45108 16.47345 16.49581 16.51815 16.54048 16.56278 16.58507 16.60735 16.62961 16.65185 16.67407 16.69628 16.71847 16.74065 16.76281 16.78495 16.80708 16.82919 16.85128 16.87336 16.89542 16.91747 16.93950 16.96151 16.98351 17.00549 17.02746 17.04941 17.07134 17.09326 17.11517 17.13705 17.15892 17.18078 17.20262 17.22444 17.24625 17.26805 17.28982 17.31159 17.33333 17.35506 17.37678 17.39848 17.42017 17.44184 17.46349 17.48513 17.50676 17.52837 17.54996 17.57154 17.59310 17.61465 17.63619 17.65770 17.67921 17.70070 17.72217 17.74363 17.76508 17.78651 17.80792 17.82932 17.85071 17.87208 17.89344 17.91478 17.93611 17.95742 17.97872 18.00000 18.02127 18.04252 18.06376 18.08499 18.10620 18.12740 18.14858 18.16975 18.19091 18.21205 18.23317 18.25429 18.27539 18.29647 18.31754 18.33860 18.35964 18.38067 18.40168 18.42268 18.44367 18.46464 18.48560 18.50654 18.52748 18.54839 18.56930 18.59019 18.61106 18.63193 18.65277 18.67361 18.69443 18.71524 18.73604 18.75682 18.77759 18.79834 18.81908 18.83981 18.86052 18.88123 18.90191 18.92259 18.94325 18.96390 18.98453 19.00515 19.02576 19.04636 19.06694 19.08751 19.10807 19.12861 19.14914 19.16966 19.19016 19.21065 19.23113 19.25160 19.27205 19.29249 19.31292 19.33333 19.35374 19.37412 19.39450 19.41486 19.43522 19.45555 19.47588 19.49619 19.51649 19.53678 19.55706 19.57732 19.59757 19.61781 19.63803 19.65825 19.67845 19.69864 19.71881 19.73898 19.75913 19.77927 19.79940 19.81951 19.83961 19.85970 19.87978 19.89985 19.91990 19.93995 19.95998 19.97999
