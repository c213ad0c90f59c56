1 83 126 120 79 33 5 -1 -3 -23 -66 -114 -129 -97 -23 65 121 128 90 42 11 0 0 -18 -58 -105 -129 -105 -35 54 116 129 96 48 12 1 0 -17 -55 -103 -128 -108 -38 50 114 127 98 48 13 -1 -1 -14 -53 -105 -131 -107 -35 53 116 127 95 46 10 -1 -2 -17 -61 -108 -131 -101 -25 63 122 126 88 38 7 0 -5 -24 -69 -117 -128 -89 -8 79 125 119 75 30 4 0 -5 -36 -82 -125 -122 -68 20 98 132 109 58 17 0 0 -13 -49 -102 -130 -109 -36 55 118 127 91 40 6 1 -5 -26 -70 -118 -127 -80 7 90 128 114 65 20 2 0 -10 -47 -98 -130 -110 -36 56 119 126 87 37 8 1 -4 -30 -80 -123 -124 -68 23 102 131 106 53 13 1 2 -17 -62 -111 -128 -92 -6 81 129 117 68 24 1 -1 -9 -49 -98 -130 -106 -28 64 123 123 80 27 3 0 -5 -42 -92 -129 -114 -41 52 119 125 86 36 6 0 -4 -36 -85 -126 -117 -49 46 116 127 89 38 5 -2 -4 -34 -84 -127 -120 -50 45 116 128 89 37 5 0 -7 -35 -89 -127 -114 -43 50 120 125 85 33 4 0 -5 -40 -94 -131 -109 -31 63 122 121 75 26 3 1 -12 -49 -104 -130 -95 -12 80 128 114 64 19 1 -1 -17 -64 -114 -127 -78 17 101 131 99 49 10 0 -3 -29 -80 -124 -118 -49 49 117 124 82 30 4 2 -11 -47 -102 -130 -96 -9 82 128 110 58 16 0 -1 -22 -72 -120 -123 -62 35 113 127 87 34 3 2 -8 -46 -101 -129 -99 -11 84 129 110 56 13 0 -1 -26 -78 -122 -121 -49 50 120 124 77 27 2 0 -16 -57 -112 -127 -79 17 102 130 95 41 6 -1 -4 -41 -99 -129 -101 -13 82 128 109 54 10 0 -3 -28 -84 -128 -113 -34 64 124 118 66 18 0 -2 -23 -74 -123 -120 -50 51 120 122 73 23 1 0 -19 -67 -119 -125 -61 39 116 126 78 26 1 0 -14 -64 -117 -124 -64 36 112 126 82 28 3 -1 -16 -65 -117 -124 -64 36 116 124 80 25 2 0 -17 -65 -118 -124 -59 43 118 124 75 23 4 0 -20 -73 -123 -117 -46 56 123 117 65 15 -2 -1 -26 -82 -126 -113 -28 74 129 112 55 11 -1 -5 -36 -94 -130 -96 -4 92 130 99 40 4 0 -10 -51 -107 -129 -75 26 112 127 80 28 1 -2 -19 -70 -123 -120 -44 61 126 117 61 11 -1 -3 -37 -92 -129 -99 -4 92 130 96 38 3 0 -12 -57 -114 -127 -64 43 119 122 70 18 -1 -3 -29 -88 -127 -104 -11 87 130 96 40 5 -1 -12 -57 -114 -126 -59 44 122 119 65 17 -1 -5 -34 -93 -131 -97 1 97 128 92 31 3 -2 -17 -70 -123 -117 -39 66 127 109 51 7 0 -8 -51 -108 -129 -70 36 117 120 69 17 -1 -3 -35 -93 -129 -93 7 104 129 84 27 0 -1 -22 -77 -127 -111 -18 87 130 99 38 5 0 -16 -66 -119 -119 -39 72 129 106 46 5 1 -10 -58 -116 -124 -51 57 127 112 53 8 -1 -8 -50 -110 -127 -60 49 124 116 57 12 1 -7 -48 -108 -127 -67 43 122 118 59 10 1 -6 -48 -106 -127 -65 45 122 116 59 11 1 -6 -49 -110 -127 -62 48 122 114 56 9 1 -10 -53 -112 -127 -54 57 127 111 49 7 0 -10 -59 -118 -120 -39 72 130 101 41 4 0 -16 -70 -124 -112 -20 86 129 92 29 1 -2 -26 -85 -129 -99 6 104 127 78 20 0 -3 -36 -99 -129 -77 35 117 120 61 10 0 -9 -52 -111 -123 -46 66 127 106 42 5 -1 -19 -71 -125 -107 -11 96 128 85 24 1 -3 -33 -96 -130 -78 33 119 118 60 11 1 -11 -57 -117 -120 -34 76 130 97 31 2 -1 -26 -87 -128 -92 18 111 121 66 14 -1 -6 -51 -114 -123 -44 72 131 100 35 2 -1 -23 -86 -128 -92 19 115 124 64 13 3 -7 -58 -117 -117 -35 81 128 94 29 2 -1 -34 -96 -129 -78 38 121 116 52 6 1 -13 -70 -125 -107 -6 99 128 75 16 1 -5 -47 -112 -124 -44 72 129 96 33 2 0 -31 -93 -128 -75 40 124 112 48 8 -2 -19 -75 -128 -99 9 112 123 65 10 1 -10 -60 -119 -114 -19 93 129 81 18 0 -5 -47 -113 -123 -39 77 130 92 28 2 -3 -36 -103 -129 -58 60 128 102 33 1 0 -30 -95 -131 -71 46 125 108 42 5 -1 -26 -89 -132 -78 40 122 113 44 5 -1 -24 -85 -131 -83 32 121 113 49 4 1 -20 -83 -130 -84 30 120 115 49 3 0 -21 -84 -129 -86 32 120 115 47 5 0 -22 -86 -129 -81 36 124 109 45 4 -1 -28 -93 -131 -74 46 128 106 38 1 -1 -31 -98 -129 -61 59 129 99 30 1 -3 -39 -105 -126 -44 76 130 88 23 -1 -3 -48 -114 -121 -23 93 128 73 15 -1 -9 -62 -124 -107 2 110 122 62 7 0 -15 -80 -128 -87 31 122 113 43 3 0 -28 -98 -130 -62 63 130 95 27 2 -4 -45 -114 -119 -25 95 129 75 13 -1 -10 -68 -127 -100 18 115 116 50 4 0 -25 -92 -128 -63 60 128 94 26 1 -3 -47 -116 -117 -17 99 127 67 11 -1 -18 -78 -128 -86 36 124 107 37 3 -2 -38 -105 -123 -35 87 129 76 15 0 -13 -68 -128 -95 25 120 111 42 3 -1 -34 -105 -125 -42 84 129 77 14 -1 -11 -71 -128 -92 27 122 109 39 2 -1 -37 -109 -123 -31 93 127 71 12 1 -16 -79 -131 -81 45 126 101 30 0 -4 -48 -118 -113 -7 109 120 54 7 1 -24 -96 -128 -53 75 130 83 17 -1 -8 -69 -126 -91 32 125 106 33 1 -4 -48 -115 -116 -8 108 122 56 6 0 -27 -98 -127 -47 81 129 78 14 -1 -14 -80 -130 -75 52 130 94 25 1 -9 -61 -123 -101 23 123 109 39 2 -3 -44 -115 -116 -7 107 120 51 3 -3 -31 -103 -125 -32 93 124 67 8 -2 -21 -92 -127 -52 78 131 76 13 -1 -17 -82 -130 -70 63 131 85 18 2 -12 -73 -128 -81 49 129 94 23 -1 -8 -67 -126 -87 40 124 100 27 -1 -8 -60 -126 -96 31 126 100 31 0 -6 -57 -124 -101 27 123 104 31 -1 -4 -55 -124 -100 23 122 104 32 2 -4 -56 -125 -98 26 123 104 30 3 -5 -59 -124 -97 32 127 101 27 1 -8 -63 -127 -90 39 128 97 26 0 -9 -71 -129 -82 49 129 89 20 1 -13 -76 -130 -70 65 130 81 16 -1 -17 -88 -129 -55 79 128 70 9 0 -24 -98 -126 -35 95 124 58 6 0 -34 -110 -118 -12 108 116 45 2 -1 -48 -119 -104 19 122 106 30 2 -8 -65 -127 -86 50 130 88 20 1 -15 -81 -129 -58 78 129 70 10 1 -28 -104 -125 -20 105 121 48 3 -2 -45 -119 -107 18 123 103 29 -1 -10 -71 -129 -74 61 129 79 14 1 -21 -94 -127 -33 98 125 50 3 -1 -43 -118 -108 16 123 104 27 1 -8 -72 -130 -72 69 131 74 12 1 -28 -101 -123 -18 108 117 44 2 -2 -55 -127 -91 42 127 88 16 1 -18 -88 -129 -40 93 123 54 3 -1 -46 -120 -105 27 126 96 19 2 -13 -84 -129 -50 89 127 58 5 -3 -42 -118 -108 19 123 98 24 0 -13 -81 -129 -50 89 126 57 3 0 -42 -122 -103 26 126 95 19 -1 -16 -85 -130 -39 96 122 50 4 -3 -52 -125 -91 45 130 84 15 0 -24 -98 -125 -15 111 113 38 1 -7 -69 -129 -69 72 128 67 6 -1 -39 -116 -107 20 126 96 21 0 -17 -91 -128 -31 105 120 41 3 -5 -63 -128 -76 66 129 69 8 1 -37 -114 -107 23 126 95 20 -1 -19 -95 -125 -22 109 115 36 1 -8 -71 -130 -61 81 126 56 5 -2 -49 -124 -92 48 129 77 12 -1 -32 -110 -115 12 123 97 22 -1 -20 -93 -126 -22 108 113 34 0 -9 -75 -129 -51 91 123 48 2 -2 -60 -129 -76 68 130 63 6 0 -45 -122 -96 47 130 76 9 0 -34 -113 -108 26 127 91 16 1 -25 -104 -116 4 121 100 21 -1 -19 -96 -123 -15 114 109 28 1 -11 -88 -129 -29 106 114 35 2 -8 -80 -131 -39 100 118 41 0 -8 -75 -129 -48 93 121 45 0 -7 -70 -130 -55 89 125 48 -1 -5 -67 -131 -59 86 124 49 3 -4 -66 -130 -59 84 125 49 3 -4 -65 -130 -59 86 124 49 2 -5 -66 -129 -58 88 123 47 2 -6 -71 -130 -53 94 122 43 0 -9 -74 -129 -44 99 119 36 2 -8 -80 -129 -34 107 113 32 1 -14 -87 -126 -20 113 109 26 0 -17 -96 -122 -4 121 99 20 -1 -23 -104 -117 14 125 88 14 0 -30 -113 -106 36 129 78 9 0 -44 -120 -90 59 128 62 4 -3 -56 -128 -68 82 126 49 0 -6 -72 -130 -42 103 116 33 2 -13 -89 -126 -9 116 100 22 -1 -25 -108 -112 25 130 82 10 0 -40 -122 -89 58 130 60 3 -4 -59 -128 -58 91 119 38 1 -10 -84 -128 -20 116 106 22 0 -24 -107 -112 24 130 80 9 -1 -44 -123 -83 70 127 51 3 -7 -72 -131 -40 105 113 29 2 -18 -99 -118 13 127 87 10 -1 -40 -122 -88 64 128 57 3 -6 -70 -130 -40 107 112 27 -1 -19 -102 -115 19 129 78 7 -2 -48 -126 -77 77 126 48 1 -9 -82 -127 -17 116 102 18 1 -33 -115 -101 50 131 64 4 -4 -66 -129 -46 102 112 27 0 -19 -105 -113 24 128 75 7 0 -56 -128 -61 91 121 37 0 -16 -97 -118 11 126 83 10 -1 -50 -127 -70 85 124 40 1 -14 -93 -123 7 126 85 9 0 -46 -125 -74 82 121 40 1 -13 -94 -120 11 126 81 11 -1 -50 -127 -64 90 120 36 -1 -18 -102 -116 23 129 75 7 -1 -60 -129 -50 103 112 26 0 -26 -110 -105 45 128 62 1 -5 -72 -128 -22 117 98 16 -2 -37 -121 -83 75 125 42 2 -12 -94 -121 13 128 78 7 -2 -57 -130 -49 102 111 24 1 -27 -113 -99 56 129 52 1 -7 -86 -126 -1 126 88 8 -2 -52 -129 -58 99 114 27 1 -26 -114 -99 56 129 51 1 -9 -88 -125 4 126 81 6 -2 -59 -129 -46 106 109 19 -1 -34 -120 -87 72 124 40 0 -16 -100 -115 31 129 66 3 -7 -75 -129 -13 121 90 11 -1 -52 -128 -57 101 112 22 1 -31 -119 -90 73 126 40 1 -18 -102 -112 36 129 60 1 -9 -81 -125 2 127 82 6 -5 -63 -130 -34 115 98 13 2 -45 -127 -62 97 113 26 0 -31 -119 -87 75 124 36 0 -19 -107 -105 50 130 49 1 -10 -93 -119 25 129 66 3 -7 -79 -126 -1 126 79 5 -3 -67 -130 -21 120 90 10 -3 -56 -130 -41 112 100 12 -2 -46 -128 -58 101 110 20 -1 -39 -123 -71 92 115 26 -1 -32 -121 -83 83 121 32 0 -28 -115 -93 73 123 35 1 -23 -112 -98 62 126 40 0 -20 -106 -103 59 127 45 1 -17 -105 -105 52 128 48 -2 -16 -102 -109 48 127 48 2 -15 -103 -110 48 128 48 1 -15 -102 -111 46 128 49 2 -14 -101 -107 51 129 48 0 -17 -103 -107 53 128 45 0 -18 -108 -103 59 130 40 2 -22 -110 -97 67 124 36 -1 -24 -116 -91 75 120 31 1 -29 -120 -82 84 118 27 2 -35 -123 -71 96 110 20 0 -39 -125 -54 105 103 16 1 -51 -127 -38 113 94 10 -2 -61 -130 -20 125 83 5 -2 -72 -128 1 127 69 1 -6 -88 -121 26 129 57 1 -11 -100 -110 53 128 43 0 -21 -114 -91 75 120 31 1 -33 -121 -69 100 110 18 0 -47 -131 -40 116 95 10 -2 -66 -130 -6 126 73 5 -5 -86 -120 31 129 55 0 -15 -105 -100 65 124 36 1 -28 -122 -73 95 110 17 2 -49 -129 -38 117 89 7 -4 -72 -127 8 128 66 1 -12 -97 -110 52 127 40 -1 -24 -120 -81 89 113 18 1 -50 -131 -36 119 88 8 -4 -76 -125 16 130 61 2 -13 -103 -101 66 121 32 0 -35 -126 -61 104 101 11 -1 -64 -129 -6 127 70 2 -12 -97 -111 51 127 39 -1 -27 -121 -70 99 105 14 0 -59 -129 -11 126 73 1 -10 -95 -112 51 125 37 1 -29 -123 -65 103 104 12 -2 -64 -127 0 130 63 2 -12 -102 -102 68 122 27 -1 -39 -129 -46 117 90 7 -3 -78 -123 27 130 50 -2 -22 -117 -79 94 109 14 -1 -59 -130 -7 127 67 1 -12 -102 -104 67 121 28 0 -43 -127 -36 120 83 5 -6 -89 -115 47 127 38 2 -33 -126 -57 110 95 8 -3 -77 -121 27 130 46 1 -25 -120 -70 102 101 12 -2 -71 -125 19 129 51 0 -22 -116 -78 99 105 13 -1 -68 -127 14 131 52 -1 -22 -116 -77 97 104 12 -1 -69 -126 16 131 53 0 -22 -118 -72 102 101 10 -1 -73 -123 26 130 46 1 -29 -121 -61 108 95 8 -5 -81 -121 43 127 37 0 -36 -126 -45 118 84 3 -7 -95 -108 62 123 26 -1 -47 -129 -17 125 67 2 -14 -109 -90 87 108 14 -2 -65 -128 13 130 49 -1 -28 -123 -61 110 93 8 -5 -89 -115 54 125 29 0 -46 -129 -19 126 67 1 -16 -112 -85 92 106 13 -3 -74 -125 29 128 40 0 -35 -127 -40 122 77 2 -8 -103 -97 84 112 18 -1 -66 -128 20 130 44 0 -32 -125 -45 119 80 3 -10 -101 -98 82 112 17 -2 -68 -127 24 129 40 2 -34 -127 -36 122 72 3 -14 -108 -88 92 107 11 -3 -77 -121 41 125 31 -1 -45 -129 -14 128 60 0 -22 -119 -65 112 90 5 -7 -95 -105 74 116 18 0 -68 -126 26 129 40 0 -39 -130 -25 126 67 0 -18 -117 -68 108 92 6 -8 -95 -104 74 115 17 1 -69 -124 33 125 33 -2 -46 -129 -10 129 56 1 -23 -123 -51 119 80 3 -13 -107 -87 94 103 9 -4 -86 -111 65 121 19 0 -67 -125 30 127 37 1 -45 -132 -9 129 54 0 -28 -125 -43 121 73 1 -14 -115 -73 107 93 6 -8 -98 -98 87 109 12 -3 -84 -114 58 121 20 -2 -66 -125 32 129 31 -1 -52 -128 6 128 46 -1 -38 -129 -23 128 59 2 -27 -126 -46 121 73 3 -17 -117 -67 111 84 4 -10 -108 -85 101 97 5 -8 -98 -94 83 102 10 -3 -80 -102 67 104 12 -2 -72 -107 49 107 18 -2 -60 -106 35 105 22 1 -50 -104 22 102 28 1 -44 -102 13 101 29 0 -35 -98 4 97 32 0 -30 -96 -3 93 34 -1 -28 -91 -9 88 36 -1 -25 -86 -14 84 38 -2 -20 -82 -16 81 37 0 -18 -79 -19 78 38 -1 -17 -76 -17 75 36 2 -16 -73 -17 69 33 1 -14 -68 -18 67 31 1 -14 -64 -16 66 30 0 -14 -65 -13 64 27 1 -15 -61 -11 62 26 1 -15 -60 -9 60 25 0 -16 -56 -3 58 20 1 -18 -55 -1 53 16 -2 -19 -52 4 51 15 -1 -20 -50 8 49 13 0 -18 -48 9 46 12 2 -19 -45 9 44 11 -1 -18 -44 9 44 10 -1 -21 -43 11 41 10 1 -17 -40 9 39 9 0 -17 -39 5 37 11 1 -16 -39 6 36 10 0 -14 -35 4 35 12 0 -14 -34 3 33 11 -1 -11 -32 -1 33 13 -1 -10 -33 -4 32 13 1 -8 -28 -9 29 15 1 -5 -29 -10 28 15 -2 -3 -27 -13 26 19 1 -2 -23 -17 21 19 1 -3 -21 -19 18 21 3 -2 -17 -21 14 23 3 1 -12 -22 7 22 4 0 -12 -22 5 21 8 -1 -10 -24 0 26 7 -1 -5 -23 -6 22 12 0 -5 -22 -13 20 18 2 -2 -17 -15 16 18 2 -1 -16 -19 10 20 3 -1 -12 -22 6 23 6 0 -8 -23 -2 23 9 0 -4 -21 -7 22 13 -1 -4 -20 -15 18 18 2 -2 -15 -18 11 23 5 -1 -10 -22 4 22 8 1 -8 -22 -4 23 11 0 -2 -20 -13 18 16 1 -2 -16 -18 11 21 4 1 -11 -22 2 22 7 1 -6 -23 -7 20 13 -2 -3 -17 -18 17 18 2 -1 -12 -22 7 22 6 1 -7 -23 -4 23 11 0 -3 -21 -15 18 16 2 -1 -16 -20 8 22 5 0 -8 -23 -3 21 13 -1 -3 -21 -14 17 18 2 0 -12 -23 8 23 7 -1 -6 -22 -8 20 15 0 -2 -20 -17 15 20 4 0 -11 -23 3 23 8 1 -3 -21 -12 19 17 1 0 -14 -21 8 21 7 0 -7 -24 -5 22 13 1 -1 -17 -18 16 20 4 -1 -10 -23 -2 23 10 0 -4 -20 -17 15 19 2 1 -13 -23 3 22 9 -2 -7 -19 -13 20 18 1 0 -14 -22 4 24 8 0 -4 -20 -13 20 19 2 -1 -12 -22 3 24 9 0 -5 -21 -13 19 19 2 0 -11 -22 2 21 10 0 -5 -20 -16 16 21 2 -2 -10 -23 -1 21 10 0 -3 -19 -18 14 21 5 -1 -8 -22 -7 22 14 1 1 -17 -20 9 20 8 1 -6 -21 -8 18 19 3 -1 -12 -24 3 22 11 0 -2 -18 -15 14 20 4 -1 -9 -24 -6 22 16 1 -2 -14 -19 7 23 9 0 -6 -20 -13 17 20 3 -1 -8 -23 -4 22 12 0 -1 -16 -23 7 24 7 2 -4 -21 -14 17 20 3 0 -10 -21 -7 21 14 1 -1 -13 -22 4 25 9 0 -3 -18 -17 14 21 6 1 -6 -22 -12 19 18 4 -1 -12 -21 0 22 12 0 -1 -15 -20 7 24 9 1 -2 -19 -18 13 22 5 0 -5 -21 -11 18 19 1 0 -9 -24 -5 21 16 -1 0 -12 -23 2 22 12 0 -1 -16 -20 6 23 7 0 -6 -19 -16 11 22 6 0 -4 -22 -14 16 21 3 0 -6 -24 -10 19 17 1 2 -9 -23 -5 20 17 1 1 -12 -22 -1 22 15 0 0 -15 -22 4 24 11 2 -2 -15 -22 5 23 12 0 -3 -17 -22 8 24 10 1 -3 -17 -18 9 22 8 0 -2 -18 -18 12 22 7 -2 -4 -20 -16 12 22 7 0 -6 -21 -17 13 21 6 1 -6 -21 -17 13 22 7 -3 -5 -22 -18 13 22 5 0 -5 -19 -15 14 21 7 0 -4 -20 -17 12 21 6 2 -3 -20 -18 12 24 9 -1 -5 -20 -18 9 22 10 -1 -2 -18 -20 10 22 10 0 -3 -17 -21 8 24 11 -1 -1 -15 -19 1 21 11 -1 0 -14 -23 -1 22 14 2 0 -12 -22 -4 21 16 2 -1 -11 -22 -7 17 19 2 0 -7 -21 -12 17 22 5 1 -4 -21 -16 11 23 9 -1 -2 -19 -20 6 24 11 0 -3 -14 -21 -2 22 13 1 -1 -10 -23 -6 19 16 2 1 -9 -22 -12 17 22 6 -1 -4 -20 -17 11 23 10 -1 -1 -16 -20 3 24 14 2 -1 -11 -24 -6 20 16 4 1 -9 -22 -13 16 21 5 1 -4 -20 -19 7 23 11 0 1 -16 -24 0 22 16 3 0 -10 -21 -11 17 21 5 -1 -5 -21 -18 8 23 9 -1 -1 -13 -23 -3 21 17 3 1 -7 -23 -14 15 23 7 0 -1 -17 -20 3 23 15 2 1 -9 -22 -10 19 19 3 1 -6 -19 -17 9 22 12 0 -1 -14 -24 -4 21 16 2 -1 -6 -21 -17 11 23 8 -2 -1 -15 -23 -2 22 16 2 1 -6 -20 -16 13 21 7 -1 -2 -16 -23 -1 22 16 2 1 -7 -21 -16 13 23 8 -1 -2 -14 -22 -2 20 16 2 0 -5 -22 -17 10 23 10 0 -1 -12 -23 -6 19 20 3 3 -3 -20 -19 5 22 14 -1 -1 -9 -24 -11 15 22 9 0 -1 -14 -23 -2 23 18 4 2 -7 -21 -17 8 22 10 0 0 -9 -20 -10 17 21 7 0 -1 -15 -23 -3 22 18 4 0 -6 -21 -18 7 22 14 2 0 -9 -23 -12 16 22 6 1 -4 -15 -22 -3 23 19 4 0 -4 -19 -21 3 24 15 2 0 -7 -20 -17 10 24 11 2 -1 -10 -24 -11 16 22 7 0 -1 -12 -25 -7 19 19 6 -2 -2 -15 -23 -3 20 18 4 1 -4 -18 -22 2 21 17 1 -1 -4 -19 -20 7 26 14 1 -1 -6 -22 -17 12 21 11 -1 -1 -9 -22 -16 13 22 12 0 -1 -12 -25 -12 16 21 9 0 -1 -11 -22 -10 13 20 11 1 -3 -13 -23 -10 16 20 7 2 -1 -13 -22 -10 17 21 8 -1 -1 -12 -23 -10 15 22 8 0 -2 -13 -23 -9 17 22 7 1 -1 -13 -23 -8 15 22 9 0 -1 -11 -24 -11 15 22 12 -1 0 -10 -22 -14 11 23 9 2 0 -9 -21 -15 11 23 12 1 0 -8 -21 -19 8 23 12 2 -1 -6 -18 -21 4 21 16 4 0 -4 -17 -21 1 19 17 3 -1 -2 -15 -23 -6 17 22 7 0 -3 -13 -25 -12 15 22 11 0 1 -9 -23 -15 10 22 12 0 1 -7 -20 -20 2 22 18 3 -1 -2 -18 -22 -3 19 19 7 0 -2 -12 -23 -10 14 22 12 1 0 -9 -21 -18 5 23 16 4 2 -3 -18 -21 -4 20 21 6 0 -1 -11 -22 -13 15 23 11 1 0 -8 -21 -19 5 20 18 5 -1 -3 -16 -24 -5 18 23 10 2 -1 -9 -22 -16 9 22 15 3 1 -4 -18 -22 -2 19 22 6 1 0 -11 -23 -15 10 23 13 3 2 -6 -19 -22 -4 18 21 9 1 -1 -10 -22 -15 9 22 14 4 1 -4 -16 -23 -5 18 20 7 1 -1 -11 -23 -17 6 24 18 3 1 -3 -16 -22 -8 13 21 12 2 1 -5 -20 -21 -1 21 20 4 -1 -1 -12 -22 -16 8 22 15 3 -1 -4 -16 -23 -8 16 22 11 1 0 -6 -21 -20 1 21 18 8 0 -1 -10 -20 -18 7 22 18 5 1 -2 -13 -23 -11 13 23 16 2 -3 -4 -17 -24 -7 17 22 11 -1 1 -8 -21 -21 -4 20 22 9 -1 0 -9 -20 -18 1 21 18 8 1 -2 -10 -25 -16 6 21 18 4 -1 -2 -12 -22 -15 8 24 17 4 0 -1 -13 -22 -13 10 22 14 6 -2 -2 -14 -24 -13 13 22 15 3 -1 -3 -14 -23 -11 12 24 13 3 -1 -3 -16 -22 -12 14 22 14 3 2 -3 -15 -24 -14 10 26 13 3 1 -2 -14 -23 -12 13 23 15 2 0 -1 -12 -23 -14 9 23 18 5 0 -2 -11 -24 -16 5 21 21 5 1 -2 -9 -20 -20 2 22 20 8 0 -1 -8 -20 -21 -3 19 22 10 2 0 -5 -19 -23 -9 14 23 13 3 0 -5 -15 -23 -13 11 22 15 4 0 -1 -11 -23 -17 5 21 19 7 1 -1 -8 -21 -20 -2 18 22 10 2 0 -4 -17 -22 -13 11 22 14 3 0 -2 -13 -23 -18 5 23 20 7 1 -1 -9 -21 -22 -4 17 23 13 1 0 -3 -15 -24 -15 9 23 16 5 1 0 -8 -21 -20 -1 19 22 11 2 0 -4 -15 -24 -12 8 23 17 5 1 -1 -9 -21 -22 -2 18 23 12 1 -2 -3 -14 -23 -13 7 22 19 6 1 -1 -8 -19 -22 -6 15 25 12 2 -1 -1 -13 -23 -20 3 20 19 10 0 -1 -4 -16 -23 -12 9 25 19 5 -2 1 -8 -19 -22 -7 15 21 13 4 2 -1 -12 -22 -19 0 17 22 10 2 -1 -3 -14 -21 -14 4 20 20 8 2 -1 -4 -16 -23 -12 8 23 18 6 1 -3 -7 -19 -21 -8 12 22 17 4 -2 0 -8 -21 -22 -6 15 23 13 4 1 -1 -9 -20 -20 -6 14 23 16 6 -1 -1 -10 -21 -22 -6 16 25 14 3 0 -2 -7 -19 -20 -5 16 21 15 5 0 -1 -10 -21 -20 -6 15 25 14 2 0 -1 -8 -18 -23 -7 14 23 15 6 1 -2 -8 -20 -23 -11 14 23 18 8 0 0 -4 -18 -24 -12 8 23 18 6 3 1 -3 -14 -23 -15 3 20 21 10 1 -1 -2 -12 -22 -20 -2 17 22 14 4 -2 0 -7 -20 -22 -9 15 22 18 6 1 0 -5 -15 -24 -13 7 21 21 9 1 -1 -1 -13 -23 -20 0 18 21 13 2 2 -2 -7 -18 -23 -9 10 23 19 6 2 0 -2 -14 -23 -17 0 18 23 14 5 0 -2 -8 -19 -23 -9 13 22 20 9 3 -1 -5 -14 -22 -19 1 18 22 14 3 -2 -1 -6 -16 -23 -12 10 22 19 11 1 0 0 -12 -20 -22 -5 15 24 16 6 1 1 -5 -14 -23 -20 0 19 23 14 3 1 0 -5 -18 -25 -13 5 21 20 12 3 0 -2 -9 -21 -21 -11 9 23 20 9 1 0 -3 -12 -22 -21 -6 13 22 19 7 2 0 -2 -13 -20 -19 -5 14 22 16 6 0 -1 -4 -12 -24 -19 -2 16 24 15 6 0 0 -3 -14 -22 -22 -2 14 24 17 7 0 1 -4 -13 -24 -22 -3 16 23 18 7 -2 0 -5 -11 -23 -22 -6 14 24 21 7 2 0 -2 -11 -20 -22 -8 10 22 21 8 2 -2 -2 -8 -19 -23 -11 6 21 21 14 3 1 -1 -5 -16 -24 -16 0 18 24 17 6 0 1 -4 -13 -23 -20 -4 15 24 20 7 1 1 -2 -9 -20 -23 -12 7 21 22 15 2 0 -2 -3 -14 -23 -19 -2 15 23 16 6 2 -1 -2 -12 -20 -21 -11 9 23 22 14 3 0 0 -7 -15 -24 -20 -2 15 24 18 7 1 -1 -1 -8 -19 -23 -13 3 20 24 13 5 -1 0 -4 -13 -21 -24 -10 11 22 19 12 3 -1 2 -5 -15 -22 -19 -3 14 22 18 9 3 -1 1 -7 -17 -22 -18 0 16 23 19 7 -1 -2 0 -9 -20 -22 -15 2 18 22 16 6 2 0 -3 -8 -18 -23 -13 3 18 24 16 6 0 1 -1 -10 -20 -20 -14 3 19 24 16 5 2 -1 -1 -11 -20 -24 -14 2 17 23 17 8 1 1 0 -7 -20 -25 -18 -1 15 22 17 6 3 -1 0 -6 -16 -25 -18 -2 14 23 20 13 3 1 0 -5 -13 -23 -21 -9 8 20 23 14 3 1 -1 -2 -10 -19 -22 -15 3 17 21 19 7 1 1 1 -7 -14 -22 -20 -6 12 22 21 12 3 1 1 -3 -11 -20 -22 -13 3 18 24 17 8 0 -1 -2 -7 -16 -23 -19 -6 9 21 23 13 3 0 1 -3 -9 -20 -24 -17 -3 14 22 20 10 4 0 0 -3 -10 -21 -25 -15 2 18 25 16 9 2 0 1 -5 -13 -21 -23 -13 6 18 23 16 8 1 0 -1 -5 -15 -21 -22 -10 7 20 22 15 6 2 1 -1 -6 -15 -24 -21 -9 5 20 25 17 6 0 -1 0 -5 -14 -22 -21 -10 6 18 22 18 9 3 0 -2 -3 -12 -22 -21 -12 2 17 23 19 9 5 -1 -1 -4 -11 -21 -24 -16 -2 14 21 20 12 4 2 1 -4 -6 -17 -23 -21 -6 9 21 22 15 5 0 0 -1 -4 -13 -22 -24 -13 2 17 26 21 14 6 0 1 -1 -9 -18 -26 -23 -7 10 22 26 18 10 -1 1 0 -4 -13 -24 -25 -19 0 15 24 25 15 6 1 -1 0 -7 -18 -26 -25 -15 2 22 29 23 14 5 2 -1 -2 -7 -18 -29 -25 -14 7 24 30 26 15 5 0 -1 -2 -9 -22 -30 -28 -14 8 24 31 25 16 5 -1 0 -2 -11 -22 -31 -27 -14 7 24 33 29 15 4 -1 -1 -1 -10 -23 -30 -32 -19 3 23 34 31 17 8 1 -1 -1 -7 -19 -31 -36 -26 -2 20 34 33 24 13 1 -1 -1 -4 -15 -31 -35 -29 -8 16 34 34 27 13 1 0 -1 -5 -18 -30 -40 -33 -11 16 34 38 30 16 3 1 0 -5 -15 -31 -40 -34 -11 16 37 38 30 14 4 0 0 -4 -19 -35 -42 -33 -12 20 38 42 31 14 4 0 -1 -6 -22 -37 -45 -31 -7 24 42 44 29 11 3 -1 -2 -10 -27 -42 -45 -29 4 31 46 42 25 10 1 1 -2 -15 -35 -49 -43 -20 14 40 48 37 17 5 -1 0 -4 -25 -40 -51 -36 -7 29 48 46 32 12 3 -1 -3 -14 -34 -50 -48 -23 11 43 51 41 19 4 0 1 -7 -23 -43 -52 -34 -2 32 51 46 30 10 1 0 -4 -17 -38 -50 -45 -16 22 47 51 35 14 3 -1 -2 -11 -32 -50 -50 -25 12 42 52 41 20 5 0 1 -10 -27 -47 -51 -31 5 36 53 43 21 6 1 1 -6 -25 -46 -52 -35 0 33 52 43 24 8 -1 0 -8 -24 -45 -51 -38 -3 34 50 46 25 7 1 -2 -6 -22 -44 -53 -36 -2 35 52 46 23 5 -1 -2 -5 -25 -46 -52 -32 3 38 53 42 20 4 0 -1 -9 -28 -47 -50 -28 10 42 52 38 16 5 -1 1 -13 -34 -50 -47 -18 19 46 48 33 13 1 -1 -5 -17 -39 -51 -42 -8 30 51 44 27 7 0 -1 -8 -25 -46 -52 -31 8 39 52 40 17 3 1 0 -13 -35 -51 -44 -14 24 50 49 29 9 0 0 -7 -24 -45 -51 -33 5 38 50 39 16 4 1 -1 -12 -35 -51 -46 -13 27 50 46 26 8 0 -1 -8 -27 -46 -49 -27 13 45 50 35 13 2 1 -2 -18 -43 -52 -37 -1 38 51 39 19 2 -1 -3 -15 -36 -53 -43 -10 29 50 44 23 4 2 0 -8 -32 -50 -47 -18 22 49 48 27 10 1 0 -7 -26 -48 -49 -23 17 45 48 30 9 0 -1 -6 -23 -47 -49 -25 15 47 49 31 11 2 -1 -7 -25 -46 -51 -24 15 45 51 32 11 1 2 -7 -26 -47 -49 -25 16 45 50 31 9 2 0 -6 -27 -50 -47 -21 18 48 47 29 8 0 1 -9 -28 -48 -46 -16 24 50 47 23 5 1 1 -14 -36 -52 -43 -9 33 52 42 18 4 -1 -3 -17 -42 -51 -36 5 43 51 34 12 4 0 -5 -23 -46 -51 -23 19 49 50 29 6 1 -1 -10 -33 -51 -46 -11 32 52 42 19 2 2 -2 -17 -43 -52 -32 7 43 48 33 10 1 1 -8 -28 -49 -47 -16 27 50 44 22 3 2 -1 -18 -41 -51 -33 7 44 51 35 11 2 1 -9 -29 -52 -45 -14 30 53 43 19 2 -1 -3 -20 -44 -52 -28 13 46 47 29 8 1 -2 -14 -36 -50 -39 -1 40 51 37 12 1 1 -7 -27 -48 -47 -12 32 52 42 19 3 -3 -6 -22 -44 -50 -26 20 48 47 23 5 1 -1 -17 -40 -52 -32 13 48 48 30 9 0 -1 -13 -36 -52 -36 4 41 50 32 11 0 -1 -11 -35 -53 -39 1 39 52 34 10 -1 0 -8 -31 -49 -39 -5 37 51 36 12 -1 1 -8 -30 -52 -42 -7 35 53 36 12 0 0 -8 -32 -51 -43 -3 38 52 35 14 1 0 -9 -33 -50 -41 -2 38 52 33 11 1 -1 -10 -38 -52 -38 4 41 50 31 8 0 -2 -14 -38 -54 -32 11 47 47 25 4 -2 -2 -18 -43 -51 -25 19 48 45 22 4 -2 -2 -22 -45 -49 -17 29 50 42 15 1 0 -7 -29 -50 -43 -2 39 51 34 7 -1 -3 -14 -37 -50 -34 11 45 47 26 6 0 -3 -18 -45 -50 -20 28 51 42 15 0 -1 -6 -30 -50 -40 -1 41 50 31 7 -1 -1 -16 -40 -52 -26 18 50 45 19 3 -1 -4 -27 -50 -43 -6 36 51 35 9 0 -3 -15 -38 -53 -30 16 49 44 19 3 -1 -7 -28 -51 -43 -4 40 53 33 8 -1 -2 -18 -43 -51 -22 24 53 40 16 0 0 -9 -33 -53 -36 5 44 51 24 4 2 -2 -24 -47 -47 -11 34 50 35 10 0 -4 -14 -42 -51 -24 21 50 42 16 2 2 -8 -33 -52 -34 12 46 47 23 3 0 -7 -26 -50 -42 -2 41 50 28 7 -1 -4 -21 -46 -47 -12 34 53 34 8 1 -1 -18 -43 -52 -18 29 52 36 13 1 -2 -13 -39 -52 -25 22 52 41 15 1 -1 -10 -36 -51 -31 17 50 44 16 1 -3 -8 -35 -52 -34 14 48 46 19 1 -1 -9 -33 -52 -35 12 47 47 19 2 2 -9 -33 -51 -37 11 48 46 19 2 -1 -8 -34 -52 -35 15 49 46 17 3 2 -9 -35 -52 -31 16 50 43 16 1 0 -12 -38 -52 -28 20 49 41 14 2 -1 -13 -38 -51 -20 27 51 37 10 0 -1 -17 -46 -51 -15 34 51 33 7 1 -3 -23 -50 -45 -4 42 50 26 6 -1 -4 -27 -52 -38 7 47 48 21 2 1 -9 -36 -53 -29 21 49 39 15 1 -1 -14 -42 -50 -17 30 51 33 7 1 -3 -21 -49 -44 -2 40 49 24 5 -1 -7 -34 -53 -32 15 49 41 14 2 0 -14 -43 -52 -16 33 52 33 7 0 -3 -26 -49 -40 5 46 47 21 1 0 -9 -36 -48 -24 24 51 36 10 0 -2 -21 -49 -47 -2 42 47 23 4 0 -7 -35 -51 -29 22 52 38 11 0 0 -20 -48 -44 -4 39 50 21 4 0 -10 -36 -51 -26 23 52 37 10 0 -4 -23 -50 -42 3 46 47 20 1 0 -13 -39 -53 -20 32 51 32 7 0 -5 -26 -49 -35 17 51 41 13 -1 -2 -18 -46 -45 -5 42 49 24 2 1 -8 -38 -52 -22 29 52 33 7 -1 -4 -27 -53 -36 15 50 40 14 2 -3 -21 -48 -44 0 46 46 19 2 -1 -13 -42 -51 -14 38 51 26 4 0 -8 -35 -51 -24 30 54 31 6 0 -6 -29 -53 -32 19 51 38 10 -1 -2 -24 -48 -38 10 50 43 15 1 0 -20 -49 -43 1 44 45 19 0 0 -16 -44 -47 -4 42 46 22 1 -1 -12 -42 -48 -11 40 49 23 2 0 -11 -40 -51 -13 36 50 25 3 0 -10 -39 -50 -16 36 51 26 3 0 -9 -41 -51 -18 34 49 29 4 2 -11 -37 -51 -17 36 52 26 2 2 -10 -40 -49 -18 36 52 27 3 0 -11 -40 -48 -15 37 49 23 2 1 -13 -42 -47 -9 41 50 22 2 -1 -15 -42 -46 -3 44 49 18 2 -1 -16 -47 -44 2 46 44 15 -1 -1 -20 -48 -40 10 50 43 11 0 -3 -27 -51 -34 19 51 35 7 1 -6 -33 -51 -24 29 53 29 3 0 -10 -37 -52 -16 37 50 23 1 1 -12 -44 -45 -3 46 45 16 -1 -2 -23 -49 -38 13 51 40 11 2 -5 -29 -51 -27 27 53 30 4 0 -9 -37 -50 -14 39 47 20 0 -3 -18 -48 -44 6 48 41 10 1 -3 -27 -51 -32 24 51 30 6 1 -10 -37 -51 -11 38 47 21 2 0 -19 -49 -41 12 49 39 9 -1 -6 -31 -51 -25 32 50 27 3 0 -13 -44 -47 2 47 43 13 -1 -3 -25 -51 -31 26 50 30 4 1 -9 -43 -48 -2 46 47 15 0 -2 -25 -51 -34 22 52 31 2 3 -8 -40 -48 -7 43 45 17 0 -1 -26 -52 -32 22 51 29 4 0 -12 -42 -46 -2 46 46 15 0 -4 -31 -53 -29 27 53 24 2 0 -14 -46 -43 6 47 40 10 -1 -4 -33 -50 -18 37 49 21 1 0 -21 -52 -35 19 53 31 4 1 -11 -43 -48 -3 46 43 12 0 -2 -31 -51 -21 35 51 20 3 0 -18 -48 -37 18 51 32 5 1 -11 -44 -48 0 47 39 11 0 -4 -34 -51 -17 37 49 19 2 -3 -23 -51 -32 26 51 26 3 0 -16 -46 -40 12 51 37 5 1 -10 -41 -47 -4 45 42 11 2 -5 -33 -51 -16 39 47 17 1 -2 -26 -52 -25 30 50 23 -1 -1 -21 -48 -33 21 52 29 5 0 -16 -49 -40 13 51 34 5 -2 -12 -44 -46 5 49 39 5 0 -10 -39 -47 -3 48 41 7 -1 -5 -37 -50 -9 45 44 13 -1 -4 -33 -50 -13 41 46 14 -1 -4 -31 -51 -18 38 47 16 1 -2 -29 -52 -21 37 50 19 -1 -1 -27 -53 -23 34 48 19 0 -2 -26 -51 -22 34 51 20 0 -2 -27 -52 -24 34 50 19 1 -2 -26 -53 -24 33 50 19 -1 0 -26 -52 -23 35 50 17 -2 -4 -28 -51 -19 38 45 16 1 -2 -31 -51 -14 39 46 15 0 -5 -33 -50 -11 42 44 12 1 -6 -36 -49 -5 47 39 9 0 -8 -40 -48 1 50 37 8 1 -10 -45 -43 12 51 32 5 0 -15 -47 -39 18 51 27 2 0 -20 -51 -32 29 50 22 0 -1 -25 -52 -23 36 47 16 1 -3 -34 -53 -10 43 44 11 0 -7 -39 -48 3 50 35 6 1 -13 -46 -41 16 52 27 2 -1 -23 -49 -31 32 50 20 0 -1 -28 -51 -16 42 44 11 0 -6 -41 -49 2 49 36 5 3 -14 -47 -39 19 52 28 4 -2 -23 -51 -24 35 48 17 -1 -4 -34 -49 -6 49 40 9 0 -10 -44 -42 15 50 29 3 2 -23 -51 -27 35 48 18 -2 -5 -34 -50 -5 47 38 6 0 -12 -45 -40 17 50 24 3 -2 -27 -51 -20 40 45 13 0 -7 -38 -47 5 50 31 4 0 -17 -50 -30 32 51 17 1 -5 -33 -48 -4 49 39 5 0 -14 -47 -36 24 51 23 1 -1 -30 -50 -12 44 40 8 -2 -11 -46 -42 21 52 23 1 -1 -29 -53 -13 44 41 9 -2 -11 -44 -43 18 51 26 0 -1 -27 -52 -15 44 41 8 0 -14 -45 -37 22 52 23 -1 -1 -31 -52 -8 47 40 5 1 -15 -47 -36 27 50 20 1 -2 -37 -51 1 50 35 3 1 -17 -50 -28 34 49 13 0 -6 -39 -46 10 51 29 4 -2 -24 -50 -17 44 43 7 0 -12 -46 -39 26 50 21 1 -3 -34 -49 0 52 33 3 -1 -21 -52 -23 38 44 10 1 -10 -46 -39 21 49 21 1 -3 -34 -51 0 49 34 3 0 -22 -52 -21 41 46 10 1 -11 -48 -38 26 50 18 0 -5 -38 -50 6 50 30 4 -1 -26 -51 -13 44 41 7 -1 -15 -50 -29 35 48 13 -1 -7 -46 -43 20 51 20 1 -4 -38 -48 4 51 31 3 -1 -27 -52 -10 46 40 5 -1 -17 -51 -25 38 46 12 -1 -11 -46 -36 25 49 18 -2 -6 -41 -46 15 52 24 1 -1 -34 -49 2 50 32 3 -1 -27 -53 -11 47 37 6 1 -20 -50 -20 43 41 8 1 -15 -49 -30 36 47 12 -1 -10 -45 -38 29 49 15 0 -7 -44 -40 22 51 18 -1 -6 -41 -44 15 52 24 0 -4 -35 -47 9 51 27 0 -2 -33 -50 3 52 29 3 -3 -29 -51 -3 48 33 1 0 -27 -51 -9 49 34 2 -2 -25 -51 -10 47 35 5 0 -22 -51 -11 47 38 5 0 -21 -52 -14 45 39 5 -1 -20 -51 -16 47 40 4 -2 -21 -51 -15 46 40 7 0 -19 -51 -16 47 39 5 -2 -21 -53 -13 45 39 6 1 -22 -50 -12 47 37 5 1 -24 -51 -9 49 36 2 0 -27 -52 -7 49 32 2 -2 -27 -51 -3 52 31 0 -4 -31 -48 5 51 27 1 -2 -36 -46 9 53 25 3 -4 -40 -46 16 51 21 -1 -6 -42 -40 25 51 17 -1 -10 -46 -35 31 48 12 1 -13 -48 -28 37 42 8 1 -16 -53 -20 43 39 4 -1 -24 -51 -9 47 33 3 0 -29 -50 2 53 28 1 -4 -36 -48 14 51 22 0 -5 -42 -41 27 49 12 0 -11 -48 -29 36 45 9 -1 -19 -50 -18 45 37 4 -3 -26 -50 -3 50 30 0 -3 -37 -48 11 52 19 2 -8 -44 -36 28 47 13 -1 -14 -49 -25 42 40 5 0 -24 -52 -8 50 31 1 -2 -33 -49 13 51 20 0 -7 -46 -37 30 47 12 0 -15 -51 -21 46 37 4 -2 -27 -52 1 51 26 0 -3 -40 -44 22 50 15 1 -11 -49 -28 39 42 5 -1 -25 -53 -4 51 30 1 -3 -37 -43 21 51 15 0 -12 -49 -27 42 41 5 -1 -24 -51 -3 51 28 0 -2 -38 -44 24 51 13 1 -13 -49 -22 43 39 4 -2 -27 -50 4 52 26 -1 -7 -43 -36 31 46 9 1 -20 -51 -12 47 32 3 -2 -38 -45 20 51 17 -2 -13 -50 -25 43 38 3 0 -29 -52 8 51 21 1 -7 -46 -34 36 44 6 0 -23 -52 -2 51 26 2 -7 -43 -38 33 46 10 0 -19 -50 -9 51 31 1 -3 -39 -42 24 49 10 0 -17 -51 -13 48 31 1 -3 -37 -42 24 50 14 0 -17 -51 -15 48 32 1 -3 -37 -44 23 49 11 1 -17 -52 -12 48 30 2 -2 -42 -41 28 48 12 2 -20 -51 -8 50 29 0 -4 -42 -38 34 45 8 1 -22 -50 1 51 24 0 -7 -47 -32 39 40 5 -2 -28 -49 11 52 18 1 -10 -48 -23 44 37 3 -3 -35 -43 22 50 11 0 -17 -51 -8 49 29 0 -7 -44 -36 34 42 7 -1 -26 -50 8 52 19 1 -11 -49 -23 47 34 1 -2 -37 -44 25 49 11 2 -21 -52 -1 52 23 0 -8 -46 -28 41 39 4 -3 -34 -45 22 49 11 2 -20 -51 -4 52 24 0 -9 -47 -28 40 40 4 -2 -32 -44 22 50 12 -1 -22 -50 -3 53 23 2 -9 -48 -25 45 34 2 -2 -37 -43 28 47 9 0 -23 -50 6 51 18 0 -14 -52 -16 48 30 1 -4 -43 -33 37 41 5 0 -34 -46 19 49 10 0 -22 -50 0 51 20 0 -12 -49 -19 48 32 1 -3 -41 -34 37 41 5 -2 -34 -48 23 50 9 1 -22 -52 4 52 18 1 -14 -52 -10 49 27 1 -7 -47 -29 42 37 3 -3 -38 -41 31 44 4 -2 -32 -48 19 50 11 1 -22 -51 1 51 15 2 -15 -52 -13 51 26 1 -8 -48 -23 46 33 0 -4 -44 -35 39 38 4 -3 -35 -43 29 44 5 -1 -31 -46 19 50 12 1 -23 -52 7 52 16 -1 -17 -53 -3 51 20 0 -14 -52 -12 50 25 2 -8 -49 -23 47 32 1 -5 -45 -28 42 35 2 -4 -40 -35 38 42 3 -3 -38 -41 31 44 4 -1 -33 -45 25 44 6 0 -28 -47 19 48 10 0 -25 -51 15 50 12 -2 -25 -50 8 52 14 -2 -18 -52 3 51 16 -1 -17 -51 0 51 19 1 -15 -50 -3 51 19 0 -16 -51 -8 53 19 0 -13 -50 -12 50 22 1 -12 -51 -10 51 24 3 -13 -49 -10 51 25 1 -12 -50 -13 50 25 0 -11 -51 -13 50 25 0 -12 -49 -14 51 23 0 -10 -51 -12 51 25 0 -12 -52 -11 50 23 0 -14 -52 -7 51 21 0 -13 -51 -5 51 19 0 -14 -53 -1 51 18
0.00000 0.04971 0.09886 0.14746 0.19554 0.24310 0.29018 0.33677 0.38290 0.42857 0.47381 0.51862 0.56302 0.60701 0.65061 0.69384 0.73668 0.77917 0.82130 0.86309 0.90454 0.94567 0.98647 1.02696 1.06714 1.10702 1.14662 1.18592 1.22494 1.26369 1.30217 1.34039 1.37835 1.41606 1.45352 1.49073 1.52771 1.56446 1.60097 1.63726 1.67333 1.70918 1.74482 1.78025 1.81547 1.85049 1.88532 1.91994 1.95438 1.98863 2.02269 2.05656 2.09026 2.12378 2.15713 2.19030 2.22331 2.25614 2.28882 2.32133 2.35369 2.38588 2.41792 2.44981 2.48155 2.51315 2.54459 2.57589 2.60705 2.63807 2.66895 2.69969 2.73030 2.76078 2.79112 2.82134 2.85143 2.88139 2.91122 2.94094 2.97053 3.00000 3.02935 3.05859 3.08771 3.11671 3.14560 3.17438 3.20305 3.23161 3.26006 3.28841 3.31665 3.34478 3.37281 3.40074 3.42857 3.45630 3.48393 3.51146 3.53889 3.56623 3.59348 3.62063 3.64768 3.67465 3.70152 3.72830 3.75500 3.78160 3.80812 3.83456 3.86090 3.88716 3.91334 3.93943 3.96545 3.99137 4.01722 4.04299 4.06868 4.09429 4.11982 4.14528 4.17066 4.19596 4.22119 4.24634 4.27142 4.29642 4.32135 4.34622 4.37100 4.39572 4.42037 4.44495 4.46946 4.49390 4.51827 4.54258 4.56682 4.59099 4.61510 4.63914 4.66312 4.68703 4.71088 4.73467 4.75840 4.78206 4.80566 4.82920 4.85268 4.87610 4.89946 4.92276 4.94600 4.96918 4.99230 5.01537 5.03838 5.06134 5.08423 5.10707 5.12986 5.15259 5.17527 5.19789 5.22046 5.24297 5.26544 5.28785 5.31020 5.33251 5.35476 5.37696 5.39911 5.42122 5.44327 5.46527 5.48722 5.50912 5.53097 5.55278 5.57453 5.59624 5.61790 5.63952 5.66108 5.68260 5.70408 5.72550 5.74689 5.76822 5.78951 5.81076 5.83196 5.85312 5.87423 5.89530 5.91633 5.93731 5.95825 5.97915 6.00000 6.02086 6.04177 6.06273 6.08374 6.10481 6.12593 6.14710 6.16832 6.18960 6.21093 6.23231 6.25376 6.27525 6.29681 6.31841 6.34008 6.36180 6.38358 6.40542 6.42732 6.44927 6.47129 6.49337 6.51550 6.53770 6.55996 6.58228 6.60466 6.62711 6.64962 6.67219 6.69483 6.71753 6.74030 6.76314 6.78604 6.80901 6.83205 6.85516 6.87834 6.90158 6.92490 6.94829 6.97175 6.99528 7.01889 7.04257 7.06633 7.09016 7.11407 7.13805 7.16211 7.18625 7.21047 7.23477 7.25915 7.28361 7.30816 7.33279 7.35750 7.38229 7.40717 7.43214 7.45720 7.48235 7.50758 7.53290 7.55832 7.58383 7.60943 7.63513 7.66092 7.68681 7.71280 7.73888 7.76507 7.79136 7.81774 7.84424 7.87083 7.89754 7.92435 7.95127 7.97830 8.00544 8.03269 8.06006 8.08754 8.11514 8.14286 8.17070 8.19865 8.22674 8.25495 8.28328 8.31174 8.34033 8.36906 8.39792 8.42691 8.45604 8.48531 8.51472 8.54428 8.57398 8.60383 8.63383 8.66398 8.69429 8.72475 8.75537 8.78616 8.81710 8.84822 8.87951 8.91097 8.94260 8.97442 9.00641 9.03860 9.07096 9.10353 9.13628 9.16924 9.20239 9.23576 9.26933 9.30312 9.33712 9.37135 9.40580 9.44049 9.47541 9.51057 9.54598 9.58164 9.61756 9.65374 9.69019 9.72691 9.76391 9.80120 9.83878 9.87666 9.91486 9.95336 9.99219 10.03136 10.07086 10.11072 10.15093 10.19151 10.23247 10.27383 10.31558 10.35775 10.40034 10.44338 10.48686 10.53082 10.57526 10.62020 10.66565 10.71164 10.75819 10.80531 10.85302 10.90136 10.95035 11.00000 11.04971 11.09886 11.14746 11.19554 11.24310 11.29018 11.33677 11.38290 11.42857 11.47381 11.51862 11.56302 11.60701 11.65061 11.69384 11.73668 11.77917 11.82130 11.86309 11.90454 11.94567 11.98647 12.02696 12.06714 12.10702 12.14662 12.18592 12.22494 12.26369 12.30217 12.34039 12.37835 12.41606 12.45352 12.49073 12.52771 12.56446 12.60097 12.63726 12.67333 12.70918 12.74482 12.78025 12.81547 12.85049 12.88532 12.91994 12.95438 12.98863 13.02269 13.05656 13.09026 13.12378 13.15713 13.19030 13.22331 13.25614 13.28882 13.32133 13.35369 13.38588 13.41792 13.44981 13.48155 13.51315 13.54459 13.57589 13.60705 13.63807 13.66895 13.69969 13.73030 13.76078 13.79112 13.82134 13.85143 13.88139 13.91122 13.94094 13.97053 14.00000 14.02935 14.05859 14.08771 14.11671 14.14560 14.17438 14.20305 14.23161 14.26006 14.28841 14.31665 14.34478 14.37281 14.40074 14.42857 14.45630 14.48393 14.51146 14.53889 14.56623 14.59348 14.62063 14.64768 14.67465 14.70152 14.72830 14.75500 14.78160 14.80812 14.83456 14.86090 14.88716 14.91334 14.93943 14.96545 14.99137 15.01722 15.04299 15.06868 15.09429 15.11982 15.14528 15.17066 15.19596 15.22119 15.24634 15.27142 15.29642 15.32135 15.34622 15.37100 15.39572 15.42037 15.44495 15.46946 15.49390 15.51827 15.54258 15.56682 15.59099 15.61510 15.63914 15.66312 15.68703 15.71088 15.73467 15.75840 15.78206 15.80566 15.82920 15.85268 15.87610 15.89946 15.92276 15.94600 15.96918 15.99230 16.01537 16.03838 16.06134 16.08423 16.10707 16.12986 16.15259 16.17527 16.19789 16.22046 16.24297 16.26544 16.28785 16.31020 16.33251 16.35476 16.37696 16.39911 16.42122 16.44327 16.46527 16.48722 16.50912 16.53097 16.55278 16.57453 16.59624 16.61790 16.63952 16.66108 16.68260 16.70408 16.72550 16.74689 16.76822 16.78951 16.81076 16.83196 16.85312 16.87423 16.89530 16.91633 16.93731 16.95825 16.97915
