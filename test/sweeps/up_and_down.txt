1 76 121 127 98 55 18 1 0 -4 -23 -63 -105 -129 -117 -62 15 88 126 124 91 46 15 1 0 -6 -31 -73 -115 -129 -104 -41 38 103 129 116 76 32 7 0 1 -13 -45 -89 -124 -127 -82 -11 68 117 128 102 58 18 1 0 -4 -26 -66 -110 -129 -109 -50 29 98 130 115 77 33 7 0 -1 -13 -47 -91 -126 -124 -77 -4 75 123 125 94 48 12 1 -1 -8 -35 -77 -118 -129 -95 -27 57 113 130 103 59 21 4 1 -5 -27 -69 -111 -130 -105 -42 41 105 129 111 67 27 5 1 -4 -22 -64 -107 -128 -110 -48 34 102 130 113 71 29 4 0 -2 -20 -61 -105 -130 -112 -49 35 103 130 112 69 28 6 -1 -3 -25 -65 -109 -130 -106 -40 43 109 129 107 64 25 3 -1 -4 -27 -73 -114 -130 -96 -25 57 118 128 99 55 15 3 0 -9 -38 -84 -122 -126 -80 -5 77 124 126 84 40 8 0 0 -15 -51 -100 -128 -114 -55 28 101 129 114 68 25 4 1 -3 -29 -73 -115 -130 -95 -18 64 121 126 90 46 12 2 0 -13 -49 -97 -128 -118 -56 27 100 130 112 65 25 2 1 -5 -32 -78 -118 -126 -84 -7 76 126 123 82 35 7 1 -2 -20 -63 -108 -130 -103 -29 55 116 128 96 49 14 1 0 -13 -51 -99 -128 -113 -47 40 108 128 106 57 17 1 1 -9 -43 -92 -127 -118 -60 26 100 130 110 64 19 2 0 -8 -38 -87 -126 -121 -66 22 99 129 112 64 21 3 0 -9 -41 -87 -126 -121 -63 23 101 130 109 61 21 0 -1 -9 -42 -92 -127 -118 -56 33 106 129 106 54 16 2 1 -12 -50 -98 -129 -110 -45 47 113 129 97 47 10 1 -2 -18 -60 -110 -128 -98 -23 68 121 124 83 34 6 0 -5 -28 -75 -118 -127 -79 8 91 128 113 66 21 2 -1 -10 -44 -94 -128 -114 -47 44 113 128 95 46 10 0 -3 -21 -66 -114 -130 -91 -6 82 126 118 71 26 4 -1 -8 -39 -91 -127 -117 -49 43 114 129 94 43 7 -1 -1 -23 -71 -115 -129 -80 5 90 130 113 64 19 1 -1 -14 -52 -101 -129 -102 -23 66 123 122 80 33 5 0 -6 -39 -89 -128 -119 -50 43 112 129 92 42 9 2 -1 -27 -76 -122 -125 -68 23 102 132 103 51 12 0 -2 -22 -67 -117 -128 -79 9 95 130 110 57 13 2 -1 -20 -62 -112 -130 -87 2 90 130 112 61 14 0 -1 -19 -60 -110 -130 -88 -1 88 129 111 59 17 0 0 -17 -63 -114 -129 -85 5 92 130 107 55 15 -1 0 -20 -66 -117 -127 -80 14 99 129 102 50 11 -1 -1 -27 -73 -122 -124 -63 29 106 129 93 40 6 -1 -5 -34 -84 -127 -115 -46 52 117 124 82 30 1 -1 -9 -45 -100 -130 -101 -20 75 126 116 65 19 -2 -1 -18 -64 -115 -129 -78 16 100 129 102 47 8 0 -5 -31 -83 -125 -116 -46 53 121 124 80 28 4 0 -12 -52 -104 -130 -92 2 90 129 106 51 12 0 -3 -28 -80 -123 -119 -48 48 118 124 79 27 3 1 -13 -53 -108 -128 -87 5 96 131 102 47 9 0 -6 -35 -87 -127 -112 -35 66 124 117 69 20 2 0 -19 -69 -118 -124 -64 35 111 127 86 32 3 -2 -12 -51 -106 -129 -90 5 97 128 99 43 9 0 -6 -38 -94 -128 -102 -17 79 129 112 57 11 0 -2 -29 -83 -126 -113 -36 64 124 116 65 16 0 -2 -25 -76 -123 -120 -47 53 120 121 71 21 1 -1 -20 -68 -119 -121 -58 45 118 122 76 22 1 2 -16 -64 -117 -125 -59 42 117 123 75 26 3 0 -18 -66 -120 -123 -58 43 117 124 75 23 2 0 -19 -70 -119 -120 -52 48 120 122 71 21 0 0 -22 -78 -124 -118 -42 60 126 117 64 14 -2 -3 -28 -85 -127 -109 -26 76 128 111 55 11 0 -5 -38 -94 -130 -96 -5 92 131 100 40 6 3 -8 -53 -107 -126 -79 24 107 129 83 29 3 -3 -18 -67 -121 -122 -52 55 122 118 66 17 0 -2 -30 -87 -130 -105 -16 83 130 103 45 6 0 -8 -49 -108 -130 -76 26 112 125 81 27 2 -1 -20 -75 -124 -114 -37 68 128 110 53 9 2 -6 -43 -103 -129 -85 16 107 128 83 27 2 1 -20 -72 -123 -116 -38 69 128 111 52 10 1 -5 -46 -103 -130 -81 23 109 126 80 21 0 0 -24 -79 -128 -109 -23 82 130 103 44 5 -1 -11 -59 -113 -124 -59 51 121 119 62 12 0 -5 -37 -99 -130 -88 15 106 128 82 25 1 1 -25 -81 -126 -107 -18 87 130 97 38 3 0 -16 -63 -120 -119 -42 66 127 111 50 5 0 -10 -51 -111 -127 -65 44 120 118 60 15 0 -5 -43 -103 -130 -78 29 115 122 71 19 -1 -3 -35 -96 -129 -89 16 108 126 78 21 -1 0 -29 -88 -131 -94 7 103 126 83 24 1 -1 -28 -86 -129 -97 1 102 128 85 27 0 -1 -26 -85 -129 -98 0 100 129 86 24 0 -3 -27 -85 -128 -98 5 102 129 81 25 0 0 -28 -88 -130 -94 12 107 126 76 21 -2 -3 -33 -96 -129 -84 23 114 124 69 15 0 -5 -40 -102 -128 -73 39 120 118 61 12 0 -8 -53 -112 -124 -55 57 126 111 49 8 0 -12 -61 -120 -117 -32 78 130 99 36 1 1 -21 -79 -128 -104 -5 99 129 82 24 -1 -1 -34 -95 -131 -82 27 115 121 62 12 1 -8 -51 -112 -125 -50 63 129 105 43 4 1 -18 -72 -125 -108 -12 94 127 84 24 -1 -1 -33 -97 -130 -78 34 120 118 60 8 -1 -8 -57 -116 -120 -34 79 131 96 34 2 -2 -23 -86 -128 -92 17 113 124 65 13 -1 -9 -51 -115 -122 -42 72 131 100 36 2 0 -24 -86 -129 -92 20 114 122 66 11 0 -6 -54 -115 -121 -36 78 128 94 33 1 0 -27 -92 -129 -81 31 120 118 55 8 -1 -12 -65 -124 -114 -14 96 128 82 21 -2 -1 -41 -107 -126 -56 62 129 105 41 3 0 -24 -86 -129 -89 21 116 121 58 9 2 -12 -63 -122 -111 -13 97 129 79 18 0 -5 -44 -108 -123 -48 73 130 95 30 2 -2 -31 -96 -129 -74 47 124 110 45 5 -3 -20 -82 -130 -92 20 117 121 57 8 -1 -14 -70 -125 -104 1 106 125 70 13 -1 -8 -58 -118 -115 -19 94 127 80 20 0 -6 -48 -116 -121 -34 83 129 87 24 2 -4 -43 -111 -125 -44 73 130 91 28 1 -3 -38 -106 -127 -51 69 130 98 29 1 -4 -35 -104 -128 -56 65 129 97 31 1 -2 -36 -103 -129 -55 65 130 98 30 2 -4 -39 -104 -126 -54 69 129 97 31 2 -2 -37 -106 -124 -49 72 130 91 28 1 -4 -41 -108 -124 -37 82 129 85 22 1 -3 -47 -116 -121 -28 92 130 79 17 0 -7 -57 -121 -113 -11 102 126 69 11 -2 -14 -68 -124 -102 10 113 122 57 8 1 -19 -81 -129 -84 32 122 111 43 3 -1 -29 -94 -128 -64 60 130 97 30 0 -1 -40 -110 -121 -35 83 130 81 18 1 -8 -57 -122 -108 -3 104 125 62 7 -1 -18 -78 -130 -85 34 124 109 40 3 -1 -31 -102 -129 -53 74 130 87 19 2 -5 -54 -118 -113 -8 104 124 64 8 0 -17 -79 -131 -86 36 125 107 38 2 -1 -35 -103 -125 -41 82 131 82 14 1 -10 -63 -125 -104 11 115 120 48 4 -1 -27 -94 -127 -59 67 129 91 23 1 -6 -54 -121 -111 2 108 121 55 5 2 -23 -91 -130 -64 62 129 92 26 0 -6 -56 -121 -109 -1 111 120 55 6 -1 -25 -93 -129 -57 69 129 90 21 -1 -7 -60 -124 -103 13 118 117 46 5 0 -31 -102 -126 -41 82 129 75 15 0 -12 -74 -129 -86 37 125 104 34 1 -4 -47 -114 -117 -12 104 124 58 6 -2 -22 -94 -130 -57 71 130 83 16 1 -11 -70 -127 -92 31 122 105 34 1 -4 -45 -115 -115 -7 107 120 55 6 -1 -29 -99 -129 -44 81 130 76 13 0 -16 -78 -130 -77 52 129 93 24 0 -6 -61 -124 -98 24 121 109 39 1 -3 -45 -117 -116 -6 109 121 50 4 0 -32 -103 -122 -33 92 126 64 8 0 -21 -89 -129 -56 78 130 77 15 0 -15 -81 -129 -71 58 129 89 19 0 -11 -70 -128 -85 44 128 95 26 0 -9 -61 -126 -96 30 125 105 31 1 -2 -56 -122 -103 19 121 109 36 2 -3 -49 -119 -108 9 118 113 39 1 -3 -45 -117 -112 2 114 114 43 3 -2 -45 -117 -113 1 114 115 44 0 -1 -42 -115 -113 0 114 115 42 2 -4 -44 -116 -113 2 117 114 41 2 -3 -45 -118 -110 8 118 111 39 2 -4 -52 -122 -106 17 121 110 35 -1 -5 -56 -122 -98 28 124 104 28 0 -8 -64 -127 -91 41 128 95 23 1 -9 -73 -128 -77 56 129 87 17 0 -13 -81 -128 -62 74 128 73 13 -1 -22 -94 -127 -40 92 126 61 7 1 -32 -105 -123 -16 105 119 46 4 0 -43 -117 -111 10 120 109 34 0 -6 -59 -124 -90 41 128 93 21 -1 -11 -78 -129 -65 73 131 73 11 -1 -26 -97 -127 -32 97 123 53 4 -1 -39 -115 -112 8 120 110 34 -1 -7 -62 -127 -87 48 128 88 18 -1 -16 -86 -130 -48 86 127 61 7 0 -34 -111 -116 -6 113 111 36 0 -5 -59 -126 -88 46 129 88 17 1 -18 -86 -129 -44 87 126 57 6 0 -38 -114 -112 9 121 105 29 -1 -9 -70 -128 -74 65 128 74 9 1 -25 -104 -123 -16 108 119 43 2 -5 -57 -124 -91 44 129 88 16 -2 -20 -92 -126 -32 99 123 48 2 -4 -49 -122 -98 33 128 93 20 -2 -19 -89 -128 -39 95 124 52 3 -3 -49 -118 -100 34 128 93 18 1 -15 -90 -129 -38 97 121 49 3 -1 -50 -124 -94 41 129 87 16 0 -22 -95 -126 -25 104 118 39 2 -3 -60 -127 -80 58 130 73 10 0 -29 -106 -118 -2 119 107 29 0 -10 -76 -131 -57 83 128 58 5 -2 -44 -121 -100 34 129 89 16 0 -22 -97 -124 -21 108 115 39 3 -7 -68 -129 -69 71 129 65 6 0 -40 -118 -104 28 127 90 17 0 -21 -97 -125 -19 109 113 36 -1 -7 -72 -130 -60 79 126 57 4 -3 -49 -123 -96 44 129 81 12 1 -29 -107 -117 3 121 102 25 0 -15 -86 -129 -34 103 116 41 2 -7 -66 -130 -66 76 129 60 3 -1 -50 -123 -92 48 129 77 9 -2 -32 -111 -110 20 126 94 15 0 -22 -100 -122 -11 114 110 28 0 -12 -84 -129 -35 102 118 40 1 -6 -70 -131 -58 86 125 52 2 -2 -60 -127 -76 69 128 63 4 -1 -46 -124 -91 52 128 74 8 -1 -38 -117 -103 35 129 83 12 -2 -31 -112 -112 20 125 88 14 0 -25 -106 -118 8 123 97 19 1 -21 -99 -121 -3 119 102 22 -1 -16 -95 -124 -11 114 107 24 1 -16 -93 -124 -18 113 109 26 0 -16 -90 -128 -19 112 112 29 0 -13 -88 -127 -21 111 111 30 -3 -15 -88 -127 -22 110 110 30 0 -15 -90 -125 -19 112 109 27 0 -17 -93 -125 -13 117 107 26 1 -17 -95 -122 -6 118 103 20 -1 -21 -100 -120 3 122 96 18 3 -26 -104 -116 16 126 91 14 -1 -31 -113 -109 30 129 80 9 0 -38 -119 -99 45 130 72 9 -1 -46 -125 -85 61 128 61 6 0 -55 -128 -71 81 127 49 3 -4 -71 -130 -49 96 119 38 0 -8 -84 -129 -24 112 108 25 -1 -20 -99 -121 1 122 95 16 0 -29 -110 -108 31 131 79 9 0 -43 -124 -87 61 129 61 4 -3 -59 -129 -58 90 122 42 2 -11 -80 -128 -25 113 109 26 -1 -19 -102 -119 13 127 89 13 2 -37 -117 -97 52 130 67 5 -3 -56 -128 -63 86 124 42 1 -11 -80 -128 -22 113 105 23 0 -24 -106 -113 26 127 81 7 -2 -45 -124 -81 70 127 51 3 -8 -74 -131 -36 105 112 26 -2 -19 -101 -117 18 127 84 10 1 -43 -121 -83 69 129 54 2 -8 -73 -130 -35 107 109 24 0 -23 -105 -114 26 129 77 7 -1 -52 -129 -72 82 124 44 0 -9 -84 -126 -12 119 97 17 0 -32 -116 -98 54 128 60 3 -5 -69 -131 -42 106 113 27 0 -22 -103 -113 28 130 76 6 0 -56 -128 -61 91 120 36 1 -17 -96 -120 9 125 86 9 0 -46 -124 -75 80 124 43 -1 -12 -90 -124 1 124 88 11 -1 -43 -123 -80 75 125 45 1 -12 -89 -125 -1 123 90 13 0 -42 -124 -77 78 124 44 1 -12 -89 -121 2 124 86 10 0 -47 -126 -70 86 120 38 0 -14 -97 -118 17 127 78 8 -2 -55 -128 -55 97 114 29 0 -20 -108 -108 38 130 67 4 -4 -68 -129 -34 111 103 19 0 -33 -119 -92 65 127 50 1 -8 -84 -125 1 125 87 11 -1 -50 -127 -62 95 118 31 0 -20 -109 -107 41 129 63 3 -6 -73 -131 -19 118 97 14 -1 -40 -125 -76 83 121 37 -1 -16 -102 -112 31 129 68 5 -3 -72 -130 -24 117 98 14 0 -43 -126 -76 85 121 33 0 -19 -105 -112 38 130 62 3 -4 -78 -129 -13 122 91 10 -1 -50 -127 -58 97 113 26 -1 -28 -114 -96 60 128 47 0 -13 -94 -120 19 129 73 4 -4 -67 -131 -26 119 97 14 2 -46 -125 -65 94 115 28 1 -26 -115 -95 64 127 46 0 -13 -97 -116 26 131 66 4 -6 -76 -129 -11 123 86 11 0 -55 -130 -45 107 106 17 0 -39 -124 -72 87 118 31 -1 -27 -114 -97 61 128 46 -1 -14 -99 -114 34 130 60 4 -8 -84 -124 8 127 77 6 -3 -69 -131 -19 121 90 11 -1 -56 -130 -43 110 104 15 1 -44 -125 -62 96 113 22 1 -33 -122 -81 83 123 33 0 -25 -116 -96 64 124 42 1 -18 -107 -105 54 129 51 2 -14 -98 -115 37 129 56 2 -10 -91 -119 24 131 67 1 -6 -86 -123 13 128 72 4 -5 -80 -128 0 127 77 6 -4 -73 -129 -9 125 84 6 -3 -67 -128 -14 123 87 7 -1 -64 -129 -21 121 88 6 -1 -64 -131 -23 120 89 10 -3 -62 -131 -24 120 89 9 -2 -62 -130 -28 120 90 10 -3 -63 -131 -25 121 91 9 -1 -64 -131 -22 122 88 7 -4 -65 -129 -17 122 82 8 -3 -69 -128 -8 127 80 6 -5 -75 -127 -3 126 74 4 -5 -81 -125 9 128 68 2 -6 -85 -122 20 128 64 3 -11 -92 -116 35 130 54 2 -13 -99 -109 49 128 47 -2 -17 -109 -99 64 123 36 0 -25 -115 -88 78 119 28 -1 -32 -124 -71 95 113 21 0 -43 -127 -52 108 102 15 -2 -55 -131 -28 121 89 9 -2 -70 -127 -6 126 75 4 -5 -84 -123 22 131 59 3 -12 -99 -110 50 128 42 1 -20 -114 -91 77 120 28 1 -34 -123 -66 99 106 18 1 -51 -128 -34 119 91 8 -2 -70 -128 -1 126 69 1 -7 -90 -117 36 129 48 1 -17 -108 -97 72 122 33 0 -33 -125 -65 103 107 16 -1 -55 -130 -27 124 83 5 -3 -78 -125 16 129 60 0 -13 -102 -103 62 125 35 -1 -30 -122 -71 95 107 17 1 -53 -131 -26 121 82 5 -4 -80 -122 23 131 54 -1 -15 -106 -98 71 120 28 1 -36 -126 -55 108 98 10 -1 -65 -129 -1 127 70 1 -11 -97 -109 54 125 38 1 -30 -124 -69 99 106 16 0 -59 -129 -13 125 73 2 -8 -94 -114 48 127 40 1 -29 -120 -71 99 107 15 0 -58 -130 -12 126 70 2 -10 -96 -110 53 127 35 -1 -33 -123 -58 104 99 12 -2 -68 -128 7 130 60 0 -16 -106 -95 75 119 27 1 -44 -129 -37 118 85 6 -6 -86 -119 36 129 44 0 -25 -120 -71 100 104 13 -1 -65 -128 3 130 63 2 -15 -108 -97 77 118 24 0 -48 -131 -26 125 77 5 -7 -94 -111 55 126 32 0 -35 -128 -48 116 90 6 -4 -81 -120 36 128 42 0 -29 -122 -63 106 99 10 -2 -74 -124 21 129 49 1 -24 -119 -74 97 103 10 -2 -67 -128 15 129 53 0 -19 -117 -78 95 106 14 -1 -67 -128 12 130 54 0 -21 -117 -78 95 106 12 -2 -67 -127 15 129 52 1 -23 -119 -75 102 101 11 -3 -73 -125 24 129 46 2 -28 -121 -62 109 94 9 -3 -83 -121 41 127 38 -2 -35 -127 -47 118 85 5 -7 -92 -111 59 124 29 1 -47 -130 -23 125 71 3 -13 -106 -96 83 113 18 -1 -62 -129 7 130 55 1 -23 -116 -70 105 96 8 -3 -82 -119 42 127 34 0 -41 -129 -35 122 77 1 -11 -102 -99 79 113 15 1 -61 -126 10 128 51 -1 -25 -122 -60 110 91 6 -4 -90 -110 59 123 26 0 -50 -131 -9 129 61 0 -19 -115 -73 102 99 9 -3 -82 -118 46 126 31 -1 -45 -131 -18 128 64 -2 -16 -114 -78 98 99 9 -4 -82 -118 49 125 30 -1 -47 -129 -14 128 61 0 -18 -118 -71 106 93 8 -4 -89 -111 64 120 25 1 -57 -129 3 130 50 1 -28 -123 -50 118 83 3 -10 -103 -97 82 111 15 -1 -72 -125 36 130 36 0 -42 -130 -20 128 64 1 -19 -118 -69 110 91 5 -6 -97 -105 74 115 15 -1 -66 -127 30 129 38 0 -40 -129 -20 128 61 3 -22 -119 -65 111 89 6 -8 -99 -97 80 111 14 -1 -75 -120 42 126 31 0 -50 -131 1 129 52 -1 -32 -124 -39 122 72 1 -15 -113 -76 104 96 6 -5 -93 -104 75 115 16 -1 -73 -121 43 127 30 0 -54 -130 6 129 47 -1 -34 -131 -29 126 66 1 -21 -120 -62 114 84 3 -11 -107 -90 94 99 9 -3 -91 -109 71 116 17 -2 -73 -121 44 124 28 2 -58 -129 16 128 39 2 -42 -129 -11 128 55 -1 -29 -126 -36 124 68 2 -20 -119 -62 114 84 4 -13 -109 -81 102 95 6 -8 -98 -97 86 106 9 -3 -87 -108 71 115 17 0 -77 -120 53 122 23 1 -65 -124 35 126 27 -1 -56 -127 18 129 37 0 -49 -130 2 130 44 0 -39 -131 -13 129 52 0 -32 -131 -26 126 58 0 -27 -126 -38 124 67 2 -22 -124 -47 122 72 1 -20 -120 -58 117 79 2 -17 -118 -64 116 83 1 -15 -115 -70 110 85 5 -14 -111 -76 107 90 2 -11 -109 -80 104 91 7 -10 -108 -83 103 93 7 -11 -108 -85 100 95 5 -10 -106 -84 101 95 6 -10 -105 -83 101 93 4 -10 -109 -82 104 90 4 -11 -108 -80 106 91 4 -10 -109 -76 108 87 4 -13 -111 -72 109 85 2 -14 -115 -67 114 81 0 -16 -116 -63 116 75 1 -19 -120 -53 120 69 -1 -23 -123 -44 125 64 1 -26 -126 -32 128 58 0 -32 -128 -18 128 52 0 -37 -130 -4 131 44 0 -45 -130 10 129 34 1 -54 -130 27 127 28 -1 -65 -123 45 122 21 -2 -75 -116 62 119 13 -4 -85 -107 79 108 9 -6 -96 -94 96 97 5 -11 -110 -78 110 84 2 -17 -120 -57 120 70 1 -26 -125 -32 129 56 -1 -37 -130 -5 130 42 1 -49 -128 20 127 31 0 -64 -121 51 118 18 -2 -83 -109 75 110 10 -6 -100 -89 99 93 4 -13 -114 -65 115 74 0 -23 -125 -35 127 55 -1 -40 -129 1 129 36 0 -56 -125 38 123 23 -2 -75 -110 67 104 9 -5 -93 -85 93 84 2 -12 -106 -53 107 62 1 -26 -114 -18 114 41 1 -42 -113 19 109 23 -2 -60 -99 54 94 9 -4 -79 -76 80 75 3 -12 -90 -43 95 53 0 -25 -99 -10 99 32 -2 -41 -96 28 94 15 0 -59 -80 59 77 5 -5 -76 -53 81 54 -1 -18 -90 -18 89 34 3 -33 -88 19 85 15 1 -51 -74 49 69 6 -4 -70 -48 73 48 0 -16 -78 -12 81 29 -1 -33 -77 22 73 13 -3 -51 -61 53 61 3 -7 -66 -34 68 37 0 -18 -73 0 72 18 1 -37 -66 34 62 7 -3 -53 -48 57 46 1 -12 -65 -19 67 25 0 -22 -67 11 62 13 1 -38 -58 35 53 5 -3 -51 -38 52 38 -1 -9 -60 -16 61 25 -1 -20 -56 9 57 11 1 -33 -53 32 47 4 -4 -44 -38 45 36 2 -8 -49 -20 52 23 -2 -14 -51 -2 53 15 0 -23 -50 18 46 6 1 -31 -44 31 41 2 -3 -42 -31 43 31 1 -6 -46 -16 46 22 -1 -13 -45 -1 45 12 1 -19 -45 11 43 8 0 -25 -39 22 38 4 -2 -31 -29 31 31 2 -4 -36 -22 36 25 1 -7 -37 -14 40 19 0 -11 -42 -3 39 15 1 -15 -40 7 41 9 -1 -20 -39 14 38 5 0 -25 -38 22 34 3 0 -31 -31 28 31 3 -2 -34 -25 35 30 -1 -6 -38 -20 38 24 0 -7 -40 -13 40 20 -2 -10 -42 -8 41 16 1 -13 -39 -2 41 14 1 -16 -42 3 41 10 -1 -17 -41 9 41 8 -1 -19 -41 13 41 7 -1 -22 -38 16 38 6 1 -24 -37 21 37 4 -2 -26 -35 22 35 4 0 -26 -32 25 35 2 -1 -29 -32 26 33 4 -1 -31 -30 28 32 3 -2 -32 -31 29 33 0 -1 -30 -31 30 31 1 -1 -31 -28 31 32 2 -1 -31 -29 31 31 2 -2 -31 -29 29 32 4 -2 -31 -31 29 33 2 -2 -31 -30 28 31 3 1 -31 -33 26 33 2 -1 -27 -32 25 35 5 0 -28 -36 21 38 5 0 -25 -37 19 37 4 -1 -23 -38 15 38 7 0 -20 -37 12 40 9 -1 -18 -39 6 39 12 1 -15 -40 2 40 12 1 -13 -43 -4 41 15 0 -12 -41 -10 40 20 -1 -8 -40 -14 38 23 0 -6 -37 -21 36 26 2 -2 -34 -28 32 31 2 -2 -28 -33 26 34 5 0 -25 -36 19 38 7 0 -21 -37 11 38 10 0 -17 -41 1 40 15 -1 -10 -42 -10 40 18 1 -6 -38 -19 37 25 2 -3 -36 -27 29 33 4 -3 -29 -37 23 37 4 0 -23 -40 12 40 11 0 -16 -40 1 41 16 1 -10 -39 -12 38 21 -1 -2 -38 -24 33 29 1 -1 -31 -33 23 36 5 0 -22 -38 11 41 9 0 -15 -41 -4 42 17 2 -9 -39 -17 38 26 1 -3 -34 -32 30 33 4 0 -24 -38 14 41 12 0 -17 -43 -3 42 18 0 -7 -38 -18 37 28 1 -3 -31 -33 25 35 4 2 -22 -39 8 41 13 -1 -12 -39 -10 40 22 0 -5 -35 -26 30 33 3 -1 -25 -37 15 38 9 -2 -16 -41 -4 41 19 -2 -6 -37 -24 33 29 1 -1 -27 -35 18 39 9 0 -17 -41 -2 42 18 0 -7 -36 -22 32 31 3 -1 -26 -37 15 41 7 -2 -15 -41 -7 40 21 -1 -5 -36 -27 30 34 5 0 -23 -41 7 40 14 0 -10 -39 -16 37 27 1 -3 -32 -34 22 36 8 1 -16 -40 -3 41 21 1 -6 -35 -26 29 33 5 -2 -22 -41 7 41 14 1 -9 -39 -19 33 29 1 0 -26 -38 14 40 11 0 -11 -41 -12 39 25 2 -3 -32 -33 21 39 8 2 -16 -42 -8 41 21 0 -5 -32 -32 22 38 6 -1 -16 -41 -4 41 20 2 -3 -34 -32 26 36 7 0 -18 -42 -5 39 22 2 -3 -35 -30 25 37 4 0 -17 -41 -6 40 22 3 -2 -33 -33 23 38 9 -1 -15 -41 -8 40 22 1 -3 -30 -34 16 38 9 1 -11 -40 -14 38 26 0 -1 -27 -39 12 42 13 0 -11 -38 -19 33 31 3 0 -23 -42 3 42 20 0 -5 -36 -29 25 35 6 2 -16 -41 -7 38 26 3 -1 -30 -36 14 40 13 0 -10 -40 -20 35 31 3 1 -23 -43 1 41 19 2 -5 -33 -31 22 37 10 1 -15 -41 -15 36 27 5 -1 -24 -38 6 41 19 -1 -6 -34 -30 25 36 6 2 -12 -40 -13 36 29 1 -2 -24 -40 4 40 18 0 -5 -34 -31 21 38 10 1 -13 -39 -16 34 31 2 1 -22 -39 -1 41 22 1 -2 -31 -35 15 40 14 0 -8 -38 -24 28 35 6 1 -14 -42 -13 36 30 1 0 -22 -40 3 41 20 0 -5 -30 -35 18 40 12 1 -9 -38 -26 28 38 7 -1 -13 -40 -16 36 32 3 1 -18 -38 -4 38 24 2 -2 -26 -38 8 42 17 -1 -4 -32 -31 19 39 14 0 -9 -36 -26 27 39 6 1 -14 -40 -17 35 31 4 0 -17 -42 -8 38 25 1 -1 -22 -40 -1 41 23 2 -2 -29 -37 7 41 17 1 -3 -32 -36 16 40 16 -2 -8 -34 -31 22 39 11 -1 -10 -38 -26 27 37 8 1 -11 -38 -22 31 34 8 1 -14 -41 -19 32 32 4 -1 -16 -40 -15 37 32 4 0 -19 -41 -10 37 29 2 -1 -22 -39 -8 39 27 3 -2 -21 -41 -4 38 24 3 0 -23 -40 -2 37 25 0 0 -25 -41 0 41 25 3 -3 -23 -41 0 39 24 1 -1 -24 -40 1 38 24 -1 -2 -24 -40 -1 41 24 2 -2 -21 -41 -1 39 26 2 -2 -22 -41 -3 40 28 2 -1 -20 -41 -6 38 28 4 1 -19 -40 -10 38 31 3 0 -18 -42 -12 36 31 4 2 -17 -41 -18 36 35 5 -1 -13 -40 -20 29 35 9 -1 -10 -40 -25 28 37 11 2 -7 -34 -30 22 40 11 0 -7 -34 -34 15 42 16 -1 -3 -31 -37 9 42 21 1 -3 -25 -38 -1 40 24 2 -1 -21 -40 -11 36 31 4 -2 -15 -40 -18 35 35 8 1 -11 -38 -26 24 38 12 2 -8 -32 -32 17 41 15 0 -4 -29 -37 5 39 21 3 -1 -24 -40 -7 37 29 3 -1 -16 -39 -18 31 37 9 0 -9 -37 -29 22 40 14 -1 -4 -30 -37 8 44 21 1 -1 -22 -41 -7 39 29 5 -2 -15 -41 -20 29 36 8 0 -7 -35 -30 18 42 15 -2 -4 -28 -41 0 39 24 4 -2 -17 -41 -15 31 36 9 1 -9 -37 -28 20 41 16 -1 -3 -29 -38 3 39 25 4 -1 -19 -40 -17 33 35 9 1 -9 -35 -33 15 42 17 0 -1 -24 -41 -1 39 28 3 0 -14 -40 -23 27 39 13 0 -5 -31 -36 9 41 23 2 -1 -19 -42 -15 32 34 7 0 -7 -34 -33 16 42 18 -1 -2 -22 -42 -8 35 31 5 -2 -12 -38 -29 20 42 16 1 -2 -24 -40 -6 37 29 5 1 -14 -38 -26 22 41 15 1 -2 -28 -42 -2 37 30 4 0 -13 -39 -27 22 40 16 -1 -4 -26 -41 -6 37 30 6 1 -11 -38 -29 18 41 17 -2 -2 -22 -40 -10 35 32 7 0 -9 -36 -33 14 41 20 1 0 -18 -40 -17 30 38 11 -1 -4 -30 -38 5 41 26 2 2 -15 -40 -26 23 39 15 0 -4 -25 -42 -8 36 33 8 1 -11 -33 -33 11 40 24 1 -1 -19 -42 -23 26 38 13 1 -2 -26 -40 -3 37 31 7 0 -7 -33 -34 13 42 24 3 -1 -18 -39 -22 24 39 14 2 -5 -24 -41 -7 36 33 9 -1 -5 -34 -39 5 39 27 4 -1 -11 -38 -30 19 42 19 0 0 -19 -42 -19 29 40 12 1 -1 -24 -41 -6 35 34 9 1 -5 -31 -37 4 39 28 5 0 -11 -38 -33 14 40 23 2 1 -15 -41 -25 22 40 18 0 1 -20 -40 -19 30 40 12 -1 -4 -26 -40 -11 33 37 10 0 -5 -29 -39 -3 35 33 7 -1 -6 -32 -37 3 38 28 6 0 -9 -36 -34 11 39 25 3 2 -9 -37 -31 13 41 23 2 -3 -13 -38 -31 17 40 21 1 0 -17 -40 -27 20 40 20 2 1 -17 -39 -25 21 42 20 1 -2 -17 -40 -23 21 40 17 1 -1 -18 -40 -24 22 40 19 -1 0 -19 -40 -22 24 42 18 0 0 -18 -40 -25 24 39 18 1 1 -16 -41 -24 20 40 20 1 0 -16 -41 -26 18 40 23 2 1 -14 -38 -28 16 40 22 3 0 -12 -38 -33 11 39 26 3 0 -7 -37 -33 6 41 28 6 -1 -9 -32 -37 2 38 32 7 0 -5 -29 -39 -7 36 34 11 -1 -4 -26 -40 -12 32 40 14 2 -1 -21 -40 -21 27 40 18 1 -1 -16 -40 -27 17 41 24 3 1 -12 -37 -34 6 39 30 5 -1 -8 -31 -38 -3 37 36 10 1 -3 -23 -42 -14 29 39 16 1 -3 -17 -40 -26 20 41 23 4 -1 -13 -37 -34 7 38 30 5 0 -5 -31 -40 -8 34 35 12 -2 -3 -22 -42 -20 24 41 20 0 0 -12 -38 -34 9 39 29 6 2 -7 -32 -41 -8 36 37 12 -1 -2 -22 -41 -21 22 40 21 2 0 -11 -35 -35 5 38 31 7 1 -4 -27 -39 -15 31 39 16 1 -1 -15 -40 -31 10 40 28 5 -1 -8 -29 -40 -8 32 37 13 1 -3 -17 -40 -28 16 40 27 4 -1 -8 -31 -40 -6 35 36 12 2 1 -18 -41 -27 17 42 26 6 1 -7 -31 -40 -7 32 37 13 0 -1 -18 -41 -31 13 39 29 7 1 -3 -28 -41 -14 29 39 17 0 -2 -13 -38 -35 6 39 32 9 -1 -3 -23 -41 -20 23 41 23 5 1 -11 -33 -39 -5 36 36 11 0 -2 -18 -41 -31 12 38 29 6 -1 -5 -28 -42 -19 27 41 23 2 0 -10 -34 -38 -4 35 36 15 1 0 -16 -37 -32 9 39 30 6 -1 -4 -24 -42 -23 21 44 25 4 0 -6 -29 -41 -13 30 40 18 1 0 -11 -35 -36 -2 35 38 14 1 0 -14 -39 -33 7 39 32 9 -1 -2 -20 -40 -26 15 42 29 4 1 -4 -26 -41 -22 22 42 24 5 1 -3 -27 -41 -17 25 40 22 2 0 -7 -29 -41 -11 29 38 17 2 0 -10 -34 -38 -8 32 38 15 2 -2 -11 -32 -38 -5 33 40 15 1 1 -12 -37 -35 0 37 38 14 -1 0 -14 -36 -36 0 34 35 15 1 -1 -14 -38 -34 1 37 35 14 1 -2 -13 -39 -36 -2 36 39 15 1 -1 -12 -37 -37 -3 34 38 15 3 1 -13 -35 -38 -5 33 40 17 3 1 -9 -32 -40 -10 28 40 18 2 1 -7 -30 -41 -15 27 41 22 2 0 -7 -27 -43 -19 22 42 25 4 -1 -3 -24 -41 -25 15 41 30 8 1 -2 -18 -39 -32 9 41 35 11 1 -1 -17 -38 -36 -1 35 36 17 0 0 -11 -32 -39 -12 27 41 22 3 2 -3 -27 -40 -21 18 41 28 8 -1 -2 -19 -40 -32 6 39 35 12 1 -1 -15 -34 -36 -7 32 39 19 1 0 -5 -27 -40 -18 19 41 28 6 0 -4 -18 -38 -31 3 38 34 13 3 -1 -11 -34 -39 -11 27 40 23 5 0 -4 -24 -39 -27 13 40 33 11 0 -2 -15 -35 -38 -5 32 39 21 0 -1 -7 -26 -42 -24 16 41 31 9 0 0 -17 -35 -37 -4 30 38 19 1 0 -5 -26 -41 -24 14 39 32 11 1 -2 -11 -34 -37 -9 28 41 22 5 0 -4 -22 -40 -29 8 38 37 14 1 0 -12 -33 -42 -18 23 43 27 7 -1 -3 -16 -37 -35 -3 35 40 19 2 2 -5 -25 -42 -28 10 40 35 13 2 0 -10 -32 -41 -18 21 41 28 9 -1 -1 -17 -36 -37 -7 31 39 24 4 0 -2 -22 -41 -33 5 36 38 15 1 2 -8 -28 -43 -27 11 38 36 12 0 -1 -10 -30 -42 -20 20 42 32 9 0 -2 -12 -33 -39 -15 25 39 29 7 0 -1 -14 -38 -37 -12 27 43 25 5 2 -1 -17 -36 -37 -8 29 39 24 5 0 -5 -17 -39 -36 -4 29 39 23 5 1 -1 -18 -38 -36 -3 33 39 23 5 0 -2 -20 -37 -36 -4 31 41 23 4 1 -3 -19 -38 -36 -6 30 41 25 5 -1 -1 -16 -38 -38 -10 29 42 26 5 0 -1 -16 -35 -39 -13 26 42 30 8 0 -1 -13 -32 -40 -16 20 41 32 11 -1 -1 -12 -28 -42 -24 13 39 35 15 2 -1 -7 -26 -41 -29 5 36 37 20 3 0 -2 -21 -39 -34 -5 30 41 24 5 0 -2 -15 -36 -39 -15 25 41 32 9 1 1 -10 -30 -42 -24 12 39 36 16 2 0 -6 -23 -40 -34 -1 31 40 23 7 0 -2 -13 -36 -38 -14 22 40 31 11 1 0 -10 -30 -42 -27 7 37 37 21 3 -1 -5 -18 -36 -35 -10 25 43 28 10 2 -2 -8 -28 -40 -24 10 38 39 18 1 -1 -3 -17 -39 -39 -9 26 41 30 10 0 0 -10 -29 -41 -29 7 36 40 21 4 0 -4 -16 -35 -38 -17 20 39 32 15 1 0 -7 -24 -38 -34 -2 29 39 27 8 1 0 -10 -30 -41 -27 9 38 39 21 4 0 -3 -16 -34 -39 -14 20 39 34 14 2 0 -5 -21 -41 -38 -8 26 40 30 12 0 2 -7 -24 -42 -32 -1 31 41 26 9 0 -1 -9 -30 -45 -27 3 36 40 23 6 1 -2 -13 -31 -41 -25 9 36 38 19 6 0 -1 -13 -32 -41 -23 11 38 36 18 4 0 -1 -14 -33 -40 -19 15 39 40 20 3 -1 -3 -16 -33 -41 -20 12 38 37 21 3 1 0 -14 -34 -41 -24 12 38 39 20 5 1 -3 -14 -32 -42 -26 9 38 38 22 5 0 -1 -10 -30 -41 -29 2 34 40 24 6 1 1 -8 -26 -40 -33 -2 30 41 31 13 0 -1 -5 -23 -39 -38 -11 23 41 34 15 1 0 -3 -15 -35 -39 -18 15 39 38 21 4 -1 -1 -12 -32 -41 -27 3 34 41 28 9 1 -1 -9 -23 -40 -36 -8 24 42 32 15 2 0 -3 -16 -35 -40 -23 12 36 39 23 6 0 -1 -9 -26 -40 -32 -5 27 41 32 13 -1 -1 -4 -18 -37 -38 -20 14 36 40 22 6 1 1 -10 -27 -38 -35 -8 27 40 33 16 3 0 -2 -15 -34 -38 -26 7 34 39 26 10 -1 -1 -4 -21 -38 -37 -15 18 39 37 22 7 1 -1 -8 -28 -40 -34 -4 25 41 33 15 2 0 -3 -14 -31 -41 -28 3 33 43 29 11 1 -2 -4 -18 -35 -40 -24 8 36 39 25 9 2 1 -4 -21 -38 -39 -20 14 36 38 23 7 0 -1 -5 -20 -38 -37 -17 17 38 38 21 6 -2 0 -5 -23 -38 -37 -14 18 38 39 23 8 1 1 -7 -23 -38 -38 -15 16 37 38 21 6 -1 -2 -7 -23 -38 -39 -19 13 36 40 25 9 1 -2 -5 -20 -38 -39 -22 8 36 39 28 8 -1 1 -2 -15 -34 -42 -28 4 29 41 31 13 1 0 -1 -13 -29 -42 -32 -6 25 41 35 18 6 1 -1 -8 -26 -39 -37 -15 15 39 37 25 8 2 1 -6 -18 -32 -38 -25 4 31 41 31 14 2 0 -1 -11 -31 -38 -33 -10 22 39 37 21 8 0 0 -7 -21 -36 -41 -24 5 32 41 30 14 4 0 -1 -9 -26 -40 -36 -15 17 37 37 25 5 0 0 -3 -18 -32 -41 -30 0 29 40 36 18 6 0 0 -8 -22 -38 -38 -21 7 35 41 31 11 2 1 -2 -12 -28 -41 -36 -14 16 38 42 25 10 2 0 -2 -16 -29 -40 -32 -7 21 39 37 23 8 1 -1 -6 -17 -32 -41 -34 -5 24 41 36 22 7 0 0 -3 -16 -35 -41 -31 -5 25 40 36 22 7 0 0 -3 -17 -33 -40 -31 -3 23 40 38 20 6 0 0 -1 -15 -32 -41 -34 -8 21 39 39 25 10 1 0 -4 -14 -29 -43 -35 -13 18 38 38 28 12 4 0 -1 -12 -25 -40 -39 -19 10 32 40 32 15 3 0 1 -9 -21 -37 -40 -26 -1 28 40 34 20 8 0 0 -4 -13 -31 -40 -35 -11 17 38 41 28 12 2 -1 -1 -10 -23 -38 -40 -25 3 30 41 35 20 6 1 1 -2 -16 -30 -41 -37 -13 15 35 40 29 14 3 0 2 -7 -20 -35 -41 -29 -4 25 40 37 24 9 1 0 -2 -12 -26 -40 -38 -21 5 33 42 34 19 5 1 0 -5 -15 -29 -40 -36 -17 9 34 41 33 16 6 2 -1 -4 -15 -32 -41 -34 -13 14 34 41 32 17 4 0 1 -5 -16 -34 -41 -35 -13 15 35 39 32 15 6 1 1 -5 -15 -30 -41 -36 -14 13 35 42 33 16 4 -1 -1 -3 -15 -31 -41 -36 -19 9 32 41 35 19 6 0 -1 -2 -11 -26 -40 -41 -23 1 28 41 38 24 10 2 0 -1 -10 -22 -35 -41 -31 -7 19 38 39 29 14 1 1 -1 -3 -15 -31 -41 -36 -18 10 32 42 34 21 8 2 -2 -2 -9 -23 -38 -41 -27 -7 20 39 40 30 16 7 -1 0 -4 -14 -29 -40 -38 -23 5 29 41 38 27 10 3 0 0 -5 -18 -34 -42 -35 -15 14 32 41 34 21 8 2 -2 -1 -8 -22 -37 -41 -34 -11 15 35 42 32 17 4 0 2 -3 -10 -22 -36 -41 -32 -8 17 36 42 33 18 6 -1 0 -1 -8 -22 -35 -40 -31 -11 16 34 42 36 20 8 2 -1 -1 -8 -21 -34 -41 -35 -13 12 34 41 37 21 8 1 0 -2 -6 -18 -34 -39 -37 -21 4 28 39 37 27 13 2 0 -2 -4 -12 -29 -40 -41 -27 -6 21 38 40 31 18 6 1 0 -4 -7 -18 -34 -40 -36 -19 8 29 40 39 27 13 2 2 -1 -3 -13 -26 -39 -39 -29 -6 14 34 43 36 21 7 2 2 0 -6 -17 -29 -41 -39 -25 -1 22 37 40 33 21 6 2
0.00000 0.05522 0.10977 0.16369 0.21699 0.26970 0.32183 0.37340 0.42443 0.47494 0.52494 0.57445 0.62348 0.67204 0.72015 0.76783 0.81507 0.86190 0.90833 0.95436 1.00000 1.04527 1.09017 1.13471 1.17891 1.22276 1.26628 1.30947 1.35235 1.39491 1.43717 1.47913 1.52080 1.56218 1.60328 1.64410 1.68466 1.72495 1.76498 1.80476 1.84429 1.88357 1.92262 1.96142 2.00000 2.03835 2.07647 2.11438 2.15207 2.18954 2.22681 2.26387 2.30074 2.33740 2.37386 2.41014 2.44622 2.48212 2.51783 2.55337 2.58872 2.62390 2.65891 2.69375 2.72842 2.76292 2.79726 2.83144 2.86546 2.89932 2.93303 2.96659 3.00000 3.03326 3.06637 3.09934 3.13217 3.16485 3.19740 3.22981 3.26209 3.29423 3.32624 3.35812 3.38987 3.42149 3.45299 3.48436 3.51561 3.54674 3.57775 3.60864 3.63941 3.67007 3.70061 3.73104 3.76136 3.79156 3.82166 3.85165 3.88153 3.91130 3.94097 3.97054 4.00000 4.02936 4.05862 4.08778 4.11684 4.14581 4.17468 4.20345 4.23212 4.26071 4.28920 4.31760 4.34590 4.37412 4.40225 4.43029 4.45824 4.48610 4.51388 4.54157 4.56918 4.59670 4.62414 4.65150 4.67878 4.70598 4.73309 4.76013 4.78709 4.81397 4.84077 4.86750 4.89415 4.92072 4.94722 4.97365 5.00000 5.02628 5.05249 5.07862 5.10469 5.13068 5.15660 5.18246 5.20824 5.23396 5.25961 5.28519 5.31071 5.33616 5.36154 5.38686 5.41211 5.43730 5.46243 5.48749 5.51249 5.53743 5.56231 5.58712 5.61187 5.63657 5.66120 5.68577 5.71029 5.73474 5.75914 5.78348 5.80776 5.83199 5.85616 5.88027 5.90433 5.92833 5.95227 5.97616 6.00000 6.02378 6.04751 6.07119 6.09481 6.11838 6.14190 6.16536 6.18878 6.21214 6.23546 6.25872 6.28193 6.30509 6.32820 6.35127 6.37428 6.39725 6.42016 6.44303 6.46586 6.48863 6.51136 6.53404 6.55667 6.57926 6.60180 6.62430 6.64675 6.66915 6.69151 6.71383 6.73610 6.75833 6.78051 6.80265 6.82475 6.84681 6.86882 6.89079 6.91271 6.93460 6.95644 6.97824 7.00000 7.02172 7.04340 7.06503 7.08663 7.10819 7.12970 7.15118 7.17262 7.19402 7.21537 7.23669 7.25798 7.27922 7.30042 7.32159 7.34272 7.36381 7.38486 7.40588 7.42686 7.44780 7.46871 7.48958 7.51041 7.53121 7.55197 7.57270 7.59339 7.61404 7.63466 7.65525 7.67580 7.69631 7.71679 7.73724 7.75765 7.77803 7.79837 7.81868 7.83896 7.85921 7.87942 7.89960 7.91974 7.93986 7.95994 7.97998 8.00000 8.02002 8.04007 8.06017 8.08029 8.10046 8.12067 8.14091 8.16119 8.18151 8.20186 8.22226 8.24269 8.26317 8.28368 8.30423 8.32482 8.34546 8.36613 8.38684 8.40759 8.42839 8.44923 8.47010 8.49102 8.51198 8.53299 8.55403 8.57512 8.59625 8.61743 8.63865 8.65991 8.68121 8.70256 8.72396 8.74540 8.76689 8.78842 8.80999 8.83162 8.85328 8.87500 8.89676 8.91857 8.94043 8.96234 8.98429 9.00629 9.02834 9.05044 9.07259 9.09479 9.11704 9.13934 9.16169 9.18410 9.20655 9.22905 9.25161 9.27422 9.29689 9.31960 9.34238 9.36520 9.38808 9.41102 9.43401 9.45705 9.48015 9.50331 9.52653 9.54980 9.57313 9.59652 9.61997 9.64347 9.66704 9.69067 9.71435 9.73810 9.76191 9.78578 9.80972 9.83371 9.85778 9.88190 9.90609 9.93034 9.95466 9.97905 10.00350 10.02802 10.05260 10.07726 10.10198 10.12677 10.15164 10.17657 10.20157 10.22665 10.25180 10.27702 10.30232 10.32769 10.35313 10.37865 10.40425 10.42992 10.45567 10.48150 10.50741 10.53340 10.55947 10.58562 10.61185 10.63817 10.66457 10.69105 10.71762 10.74428 10.77102 10.79785 10.82477 10.85178 10.87888 10.90607 10.93335 10.96073 10.98820 11.01576 11.04343 11.07119 11.09904 11.12700 11.15506 11.18322 11.21148 11.23984 11.26831 11.29689 11.32557 11.35437 11.38327 11.41228 11.44141 11.47065 11.50000 11.52947 11.55906 11.58877 11.61859 11.64854 11.67862 11.70881 11.73914 11.76959 11.80018 11.83089 11.86174 11.89272 11.92384 11.95510 11.98650 12.01804 12.04973 12.08156 12.11354 12.14567 12.17796 12.21040 12.24299 12.27575 12.30867 12.34175 12.37500 12.40842 12.44201 12.47577 12.50972 12.54384 12.57814 12.61264 12.64732 12.68219 12.71726 12.75253 12.78800 12.82367 12.85956 12.89565 12.93197 12.96850 13.00527 13.04226 13.07948 13.11694 13.15465 13.19260 13.23080 13.26926 13.30799 13.34698 13.38625 13.42579 13.46563 13.50575 13.54617 13.58690 13.62794 13.66930 13.71099 13.75301 13.79538 13.83810 13.88118 13.92463 13.96846 14.01267 14.05729 14.10233 14.14778 14.19367 14.24001 14.28681 14.33409 14.38185 14.43013 14.47892 14.52826 14.57815 14.62862 14.67969 14.73138 14.78372 14.83672 14.89041 14.94483
