1 32 60 88 115 142 164 184 204 218 230 237 243 245 243 241 234 228 216 203 192 177 163 148 134 121 108 95 82 73 63 55 47 41 34 29 25 19 15 11 9 2 -3 -9 -16 -25 -31 -41 -50 -62 -73 -83 -96 -111 -125 -137 -149 -163 -175 -188 -198 -207 -217 -225 -229 -231 -235 -232 -229 -222 -214 -202 -187 -171 -152 -132 -109 -83 -60 -30 -1 26 56 83 108 136 160 182 201 219 231 242 249 250 254 249 244 234 224 211 199 182 164 147 129 114 97 83 67 56 45 36 30 23 19 16 13 9 9 5 6 5 0 -4 -8 -15 -23 -33 -43 -55 -70 -84 -100 -115 -133 -149 -166 -182 -196 -207 -219 -229 -237 -240 -241 -241 -240 -233 -226 -214 -199 -183 -163 -142 -121 -97 -74 -48 -21 8 32 57 83 109 129 153 171 190 205 217 229 234 239 243 240 240 232 224 215 203 190 175 161 141 126 110 96 77 64 50 39 30 20 14 6 2 -1 -4 -8 -8 -11 -10 -14 -18 -21 -26 -32 -42 -52 -63 -78 -93 -106 -124 -139 -159 -178 -191 -206 -218 -231 -241 -248 -252 -253 -251 -244 -235 -222 -205 -186 -166 -139 -116 -87 -58 -30 0 30 58 84 108 132 156 174 189 204 215 224 230 234 232 232 227 221 216 205 194 183 170 159 146 132 118 105 91 80 68 57 48 39 30 18 15 8 1 -4 -8 -13 -18 -23 -28 -33 -40 -48 -55 -63 -72 -81 -96 -107 -121 -134 -148 -162 -178 -192 -206 -216 -225 -235 -240 -243 -243 -240 -235 -226 -213 -195 -177 -154 -128 -103 -71 -42 -12 19 52 79 109 136 161 183 202 217 230 240 245 246 247 239 234 226 215 202 187 174 158 144 125 114 100 89 77 67 57 49 42 36 30 25 23 18 11 9 2 -2 -8 -15 -22 -31 -41 -50 -61 -72 -86 -100 -113 -126 -142 -155 -167 -181 -192 -204 -213 -221 -227 -231 -232 -232 -229 -224 -217 -206 -191 -175 -156 -136 -112 -87 -61 -33 -5 26 56 83 112 137 163 186 202 220 234 243 249 250 252 249 243 232 219 205 188 172 157 138 119 105 86 74 59 48 38 30 24 18 13 10 8 7 7 5 4 2 -4 -9 -18 -25 -32 -46 -60 -74 -91 -107 -124 -142 -156 -173 -189 -203 -217 -226 -234 -239 -242 -243 -241 -236 -227 -215 -200 -184 -163 -143 -120 -96 -70 -44 -17 11 38 64 92 115 139 159 180 195 207 222 230 234 240 241 237 233 227 219 207 194 180 160 146 130 111 98 82 66 52 39 29 20 12 5 1 -4 -5 -8 -12 -14 -14 -17 -20 -24 -31 -40 -49 -58 -72 -84 -100 -116 -135 -152 -172 -186 -202 -218 -230 -240 -247 -253 -252 -252 -243 -236 -222 -204 -186 -164 -137 -111 -83 -52 -22 8 38 69 95 122 143 166 183 199 213 221 227 232 234 233 227 222 215 204 195 182 171 157 143 127 116 102 89 77 65 55 46 36 27 21 13 5 0 -7 -10 -15 -19 -26 -33 -38 -43 -52 -60 -70 -80 -92 -106 -119 -131 -148 -164 -175 -190 -204 -216 -227 -233 -239 -243 -243 -239 -231 -222 -206 -191 -171 -147 -121 -92 -61 -29 1 35 65 97 124 150 176 196 213 227 238 244 245 246 243 237 227 214 204 188 172 159 143 127 112 98 84 73 63 54 46 38 32 28 23 19 14 10 7 2 -3 -12 -18 -25 -38 -47 -59 -69 -83 -98 -111 -126 -139 -154 -168 -181 -193 -204 -213 -224 -228 -232 -233 -232 -228 -221 -212 -200 -186 -168 -148 -126 -100 -74 -47 -18 13 43 75 102 128 154 176 197 215 230 240 249 252 254 247 242 232 219 205 188 172 157 137 120 102 83 70 56 44 33 24 21 16 11 8 7 4 5 3 0 -4 -8 -14 -22 -31 -43 -56 -71 -85 -102 -120 -141 -157 -173 -190 -203 -218 -228 -236 -245 -246 -245 -242 -235 -223 -211 -195 -178 -158 -133 -108 -83 -54 -26 1 29 56 84 111 133 154 174 192 208 218 230 234 239 241 239 232 226 218 205 188 176 162 142 127 108 95 77 63 50 34 25 17 8 3 -3 -4 -9 -11 -12 -13 -17 -20 -24 -31 -39 -46 -58 -71 -83 -99 -116 -134 -151 -168 -186 -203 -218 -230 -240 -247 -253 -252 -248 -241 -231 -216 -200 -177 -150 -127 -98 -66 -36 -4 26 60 86 114 137 163 181 199 213 222 228 232 234 234 227 222 214 205 192 180 168 153 139 126 112 100 84 75 62 50 41 31 24 18 8 3 -1 -8 -12 -19 -24 -32 -37 -43 -50 -59 -70 -82 -93 -108 -118 -133 -149 -161 -179 -191 -206 -218 -226 -235 -238 -242 -240 -237 -228 -217 -200 -182 -160 -135 -105 -78 -46 -13 19 51 84 114 141 168 189 209 224 238 244 248 248 245 238 229 217 201 188 171 157 139 123 105 92 79 68 57 52 42 35 29 25 21 17 13 10 3 0 -6 -15 -22 -32 -43 -53 -67 -79 -94 -110 -124 -140 -156 -168 -182 -194 -208 -215 -223 -229 -235 -233 -232 -227 -219 -209 -195 -178 -158 -137 -111 -88 -60 -29 -2 30 60 89 117 146 168 191 210 227 235 245 249 251 250 244 233 223 207 191 172 155 135 118 100 84 67 52 42 32 23 16 13 7 6 6 4 3 1 -1 -5 -11 -19 -28 -38 -51 -65 -80 -97 -117 -134 -153 -171 -186 -203 -217 -230 -240 -244 -245 -246 -242 -235 -223 -210 -191 -173 -151 -125 -99 -72 -44 -15 14 43 70 95 123 145 166 185 201 214 225 233 237 239 235 233 224 217 204 191 175 160 144 126 110 95 77 62 49 36 25 16 9 1 -3 -7 -8 -13 -14 -16 -19 -24 -30 -37 -44 -53 -66 -77 -93 -110 -127 -144 -163 -181 -199 -213 -229 -239 -245 -250 -251 -250 -242 -231 -216 -198 -174 -150 -124 -90 -61 -28 3 35 68 97 123 149 170 188 207 217 228 234 235 236 231 225 217 207 196 182 169 155 144 128 112 100 84 74 64 52 43 33 25 18 8 4 0 -8 -12 -17 -25 -30 -38 -47 -55 -65 -77 -88 -101 -114 -128 -143 -159 -171 -185 -201 -212 -223 -234 -235 -240 -241 -235 -228 -216 -202 -183 -160 -136 -108 -79 -47 -12 21 53 87 119 145 172 197 213 229 240 247 249 249 244 236 223 212 196 182 166 147 127 114 98 83 70 61 50 42 36 31 23 22 17 14 11 6 -2 -5 -13 -23 -32 -44 -54 -67 -83 -98 -115 -130 -146 -160 -173 -188 -200 -213 -220 -228 -233 -233 -233 -226 -222 -212 -198 -184 -163 -140 -118 -92 -63 -36 -4 26 57 86 116 143 170 190 210 224 237 246 249 251 247 241 232 218 204 186 168 149 130 111 94 75 60 45 36 25 18 12 9 6 4 3 2 0 -3 -6 -12 -16 -25 -36 -49 -64 -79 -99 -118 -136 -152 -172 -188 -206 -219 -230 -239 -245 -246 -247 -239 -233 -221 -204 -186 -162 -138 -114 -83 -55 -27 5 34 61 89 116 141 164 183 198 211 222 232 237 238 236 231 225 215 203 189 173 159 142 126 106 89 73 60 48 33 22 14 8 1 -4 -7 -11 -14 -16 -18 -25 -28 -33 -41 -51 -62 -76 -89 -104 -123 -141 -158 -178 -195 -213 -224 -235 -246 -249 -251 -251 -242 -231 -215 -195 -173 -145 -117 -84 -53 -22 16 47 77 108 135 161 181 201 213 226 231 234 236 233 228 218 208 197 187 171 155 139 129 113 98 87 75 65 52 42 34 24 17 10 4 -3 -9 -15 -19 -26 -33 -41 -49 -59 -68 -81 -94 -108 -121 -135 -154 -166 -182 -195 -208 -220 -229 -235 -236 -240 -236 -230 -219 -203 -184 -164 -138 -110 -78 -47 -12 21 57 89 119 151 173 198 217 231 244 249 250 247 242 233 220 206 192 173 155 136 119 104 88 75 63 53 44 36 30 25 22 20 15 9 9 2 -5 -12 -20 -30 -42 -55 -67 -82 -99 -114 -131 -147 -164 -179 -193 -207 -216 -226 -230 -234 -234 -232 -227 -216 -205 -190 -172 -150 -127 -102 -74 -43 -14 18 48 80 110 136 161 188 205 221 235 243 249 250 246 241 230 216 202 184 165 145 126 107 89 72 58 44 32 23 15 9 7 5 2 1 -1 -3 -4 -10 -13 -21 -32 -44 -59 -73 -92 -112 -131 -149 -169 -186 -204 -217 -231 -239 -245 -247 -247 -241 -230 -219 -203 -182 -161 -135 -107 -78 -46 -17 14 45 73 102 130 150 171 190 206 218 228 235 238 235 230 227 217 205 194 178 162 144 129 111 93 77 63 47 35 23 15 8 1 -4 -8 -14 -15 -18 -23 -24 -30 -37 -44 -54 -66 -81 -96 -110 -132 -149 -168 -184 -202 -218 -232 -240 -248 -252 -250 -244 -235 -220 -201 -179 -153 -123 -91 -57 -24 10 44 77 109 137 162 183 201 217 228 234 236 237 230 227 218 206 193 179 165 149 134 120 104 92 80 67 56 48 37 29 22 14 9 1 -4 -11 -17 -25 -31 -39 -50 -61 -71 -83 -94 -108 -121 -136 -155 -169 -183 -195 -209 -219 -230 -233 -239 -237 -234 -226 -213 -198 -176 -153 -126 -96 -63 -30 3 39 74 106 137 166 191 211 229 241 249 250 251 243 235 225 208 193 175 157 139 122 103 88 74 62 50 43 33 29 22 19 16 15 11 6 1 -8 -15 -23 -33 -46 -61 -76 -90 -105 -124 -142 -159 -174 -189 -204 -213 -223 -230 -235 -234 -232 -228 -217 -207 -193 -171 -152 -127 -101 -72 -42 -11 21 54 84 113 141 167 190 209 224 236 246 249 249 244 236 227 212 194 177 157 137 118 98 80 62 49 36 26 16 12 3 2 0 -1 -2 -3 -5 -9 -13 -22 -32 -44 -58 -73 -93 -109 -131 -150 -173 -189 -207 -220 -233 -242 -247 -250 -248 -239 -230 -215 -197 -174 -149 -120 -92 -60 -31 2 33 65 95 118 145 169 187 205 217 226 231 234 236 230 224 216 206 192 175 160 145 128 111 93 76 60 46 33 23 14 6 -2 -5 -9 -12 -19 -22 -25 -28 -33 -41 -51 -62 -75 -90 -107 -120 -142 -160 -179 -196 -213 -226 -237 -247 -251 -251 -246 -237 -222 -203 -179 -153 -124 -92 -58 -22 13 49 81 112 143 167 188 205 222 229 237 239 236 232 223 212 200 184 172 157 141 126 110 95 84 71 59 49 40 32 23 17 10 4 -3 -8 -17 -23 -31 -38 -49 -58 -71 -84 -97 -112 -126 -140 -157 -172 -186 -198 -210 -223 -231 -235 -238 -237 -229 -219 -206 -188 -166 -141 -111 -81 -47 -13 23 58 92 124 155 182 204 222 237 245 251 250 246 239 224 211 195 177 157 138 119 101 86 71 58 48 39 31 26 22 16 15 11 10 4 -2 -7 -17 -27 -37 -53 -66 -81 -100 -116 -135 -153 -171 -184 -198 -212 -222 -232 -234 -236 -235 -230 -220 -209 -194 -173 -151 -127 -100 -70 -41 -12 23 54 85 116 143 168 194 211 227 239 246 248 248 242 233 221 207 189 170 148 129 109 89 72 56 42 27 20 13 8 3 1 -1 -1 -3 -6 -8 -14 -23 -31 -42 -57 -72 -90 -109 -130 -150 -171 -189 -209 -223 -236 -244 -249 -251 -250 -240 -227 -211 -191 -167 -139 -111 -81 -48 -14 18 50 80 109 135 158 179 197 214 223 230 234 233 232 224 218 206 192 180 162 145 128 109 94 76 62 47 36 24 16 6 0 -5 -10 -15 -17 -21 -26 -30 -40 -47 -55 -67 -81 -98 -113 -130 -150 -170 -187 -203 -221 -234 -242 -249 -250 -249 -241 -227 -209 -186 -161 -131 -99 -64 -29 8 43 77 112 139 166 189 208 222 232 237 238 236 234 221 213 196 183 167 152 135 118 104 90 76 65 55 44 35 29 20 14 7 1 -4 -12 -17 -27 -36 -46 -55 -69 -82 -95 -106 -122 -138 -155 -172 -185 -198 -212 -220 -228 -236 -236 -234 -228 -218 -203 -185 -160 -136 -108 -73 -39 -6 31 66 100 133 164 188 211 229 241 250 252 251 244 233 222 204 186 167 146 126 109 90 74 62 50 39 34 26 24 19 15 12 10 3 1 -6 -14 -24 -37 -50 -67 -82 -102 -120 -136 -154 -174 -189 -202 -218 -225 -233 -236 -237 -232 -225 -216 -200 -182 -161 -140 -111 -83 -52 -23 13 44 76 105 135 162 186 205 223 235 244 246 248 241 233 223 208 190 170 150 129 110 88 70 53 41 27 19 9 4 2 0 -2 -2 -5 -8 -11 -16 -25 -33 -46 -61 -79 -97 -118 -142 -160 -181 -201 -219 -231 -243 -248 -252 -249 -243 -231 -215 -196 -172 -144 -118 -85 -50 -17 17 50 80 112 138 162 182 199 213 224 231 234 233 229 224 212 200 188 172 155 138 122 106 89 71 56 42 32 20 10 4 -2 -8 -12 -18 -20 -25 -30 -36 -44 -54 -68 -80 -93 -112 -130 -145 -166 -185 -202 -217 -232 -242 -247 -248 -248 -239 -226 -207 -184 -158 -129 -94 -58 -21 17 53 87 121 150 177 197 214 228 237 240 239 236 227 216 203 189 173 156 140 124 107 94 82 66 55 46 38 30 23 16 11 4 -5 -10 -18 -26 -35 -45 -57 -70 -83 -96 -112 -128 -142 -159 -176 -190 -203 -214 -223 -233 -233 -235 -231 -222 -211 -194 -173 -148 -122 -91 -57 -20 16 52 87 121 154 181 205 225 240 250 252 253 246 237 224 206 188 170 149 130 109 90 74 60 46 39 30 23 20 17 12 12 6 5 -2 -8 -17 -28 -40 -56 -72 -89 -109 -126 -147 -164 -183 -197 -212 -224 -231 -235 -237 -237 -231 -219 -205 -188 -168 -143 -119 -89 -58 -24 8 39 73 104 133 159 184 205 221 235 244 246 244 240 232 221 204 187 167 148 126 104 84 67 50 35 25 15 7 3 -1 -3 -6 -7 -8 -10 -15 -22 -31 -43 -56 -74 -93 -110 -133 -154 -173 -196 -212 -228 -240 -249 -252 -249 -244 -233 -217 -195 -172 -145 -114 -81 -48 -11 21 56 87 118 143 167 187 204 218 225 234 235 232 226 217 206 195 179 164 146 129 114 95 78 64 48 34 24 14 5 0 -5 -13 -16 -20 -26 -31 -36 -45 -52 -66 -79 -94 -110 -129 -147 -166 -185 -202 -220 -232 -241 -248 -247 -244 -236 -223 -203 -179 -149 -120 -83 -47 -7 30 66 102 133 164 188 207 224 235 243 242 238 231 219 207 191 176 161 144 126 110 96 83 69 59 49 38 31 23 17 10 3 -2 -9 -17 -25 -35 -45 -57 -73 -85 -102 -115 -130 -150 -163 -179 -194 -210 -219 -227 -232 -234 -232 -227 -217 -203 -184 -161 -132 -104 -71 -35 2 39 75 111 142 173 199 219 235 245 252 250 249 238 225 210 191 170 151 128 108 89 75 59 44 36 27 21 18 13 12 10 8 2 -4 -11 -20 -30 -42 -59 -77 -97 -117 -136 -154 -172 -191 -208 -219 -230 -237 -241 -240 -232 -224 -211 -194 -173 -147 -123 -93 -64 -32 3 34 68 100 131 158 181 203 220 233 241 245 245 240 231 217 201 186 166 142 123 102 82 64 47 34 22 13 6 1 -3 -3 -8 -6 -10 -13 -20 -29 -38 -50 -66 -83 -104 -126 -146 -168 -189 -206 -226 -237 -247 -250 -251 -246 -236 -220 -201 -176 -147 -114 -84 -48 -14 25 59 90 121 148 170 193 206 219 229 233 233 229 223 213 204 189 176 157 140 122 104 88 71 58 44 30 21 11 3 -4 -8 -14 -18 -24 -30 -37 -42 -51 -64 -76 -90 -106 -125 -145 -163 -183 -200 -217 -231 -241 -248 -247 -243 -235 -222 -201 -178 -148 -115 -77 -43 -3 36 76 109 142 169 195 217 230 239 242 241 237 227 218 201 185 169 151 132 115 99 87 71 60 51 42 34 26 19 12 7 0 -6 -17 -25 -33 -43 -57 -72 -84 -101 -117 -134 -149 -165 -181 -197 -208 -220 -229 -232 -232 -232 -225 -214 -198 -176 -152 -125 -93 -60 -24 13 52 88 122 155 182 209 226 240 249 254 251 243 233 218 198 177 159 135 116 97 78 62 49 36 27 22 17 14 10 8 7 3 -2 -8 -20 -29 -44 -60 -76 -96 -116 -136 -158 -179 -195 -211 -223 -233 -238 -240 -240 -230 -221 -207 -187 -163 -135 -112 -80 -45 -14 21 54 87 118 146 172 194 214 230 239 243 245 241 232 220 206 188 169 148 125 104 85 65 49 35 23 13 6 1 -3 -5 -7 -9 -12 -15 -20 -28 -38 -52 -69 -88 -109 -129 -151 -172 -194 -213 -230 -240 -247 -253 -248 -242 -231 -212 -189 -162 -133 -98 -62 -28 10 47 80 111 140 167 188 205 218 226 232 232 230 226 214 203 189 174 157 140 121 103 87 72 56 42 31 18 11 1 -4 -8 -17 -19 -26 -32 -39 -45 -58 -69 -83 -98 -115 -133 -152 -172 -190 -207 -222 -234 -243 -248 -245 -241 -226 -210 -188 -158 -128 -92 -55 -14 25 64 101 134 167 191 212 228 239 243 243 238 230 219 201 186 167 149 130 114 98 80 67 59 47 38 30 24 18 12 7 -1 -7 -16 -26 -37 -49 -61 -76 -91 -109 -126 -143 -160 -175 -190 -205 -217 -227 -230 -233 -231 -227 -216 -201 -182 -158 -130 -99 -66 -27 7 45 81 117 151 179 205 224 240 248 252 249 243 232 217 200 177 155 135 111 92 72 54 46 34 27 19 13 12 9 8 5 2 -5 -12 -22 -34 -51 -66 -86 -106 -128 -149 -169 -190 -205 -220 -231 -239 -242 -240 -233 -224 -210 -190 -167 -141 -113 -84 -49 -15 19 54 86 118 148 172 193 215 228 237 241 241 238 230 218 202 185 164 144 121 101 81 60 45 30 19 12 2 -2 -5 -9 -8 -10 -14 -18 -23 -36 -46 -60 -80 -99 -122 -142 -166 -186 -207 -223 -237 -246 -252 -252 -246 -234 -216 -195 -167 -135 -100 -65 -29 11 48 82 114 144 169 189 209 221 229 233 232 227 223 211 198 184 166 150 134 115 96 82 67 50 41 27 17 9 2 -6 -12 -17 -25 -28 -38 -45 -55 -66 -79 -93 -111 -129 -146 -168 -186 -203 -218 -231 -239 -246 -244 -238 -227 -210 -189 -160 -128 -91 -55 -15 28 68 103 136 168 195 216 232 242 245 243 239 229 214 197 181 161 142 124 107 91 76 63 51 41 34 28 20 16 9 4 -6 -11 -20 -32 -43 -58 -72 -89 -105 -122 -140 -158 -175 -192 -204 -218 -224 -229 -233 -232 -225 -215 -199 -181 -157 -128 -97 -64 -26 13 47 86 122 154 182 210 228 242 251 252 251 241 230 212 194 171 148 127 103 84 64 50 40 29 19 17 12 10 7 6 2 -1 -10 -19 -31 -46 -61 -79 -100 -122 -144 -164 -184 -204 -220 -231 -239 -241 -240 -235 -224 -210 -191 -169 -141 -110 -77 -44 -10 26 60 91 124 153 178 199 217 231 237 242 240 235 226 213 193 177 155 133 113 92 71 54 37 26 16 7 -1 -4 -7 -9 -12 -15 -19 -25 -34 -42 -58 -76 -95 -115 -136 -159 -184 -205 -222 -236 -247 -253 -250 -247 -234 -217 -194 -164 -135 -99 -62 -24 15 53 91 121 150 174 197 213 227 229 232 230 224 218 205 191 176 159 141 125 107 89 75 60 45 33 22 12 2 -2 -8 -18 -22 -29 -35 -43 -52 -64 -77 -91 -109 -126 -145 -165 -183 -201 -216 -228 -240 -243 -244 -238 -227 -209 -186 -158 -128 -89 -49 -12 31 71 110 144 176 200 220 233 242 246 244 235 224 208 192 174 153 132 115 97 81 68 56 46 36 31 24 19 12 7 1 -7 -17 -26 -40 -54 -69 -86 -100 -119 -140 -156 -173 -189 -204 -216 -224 -231 -234 -231 -225 -214 -198 -179 -151 -127 -94 -57 -21 17 56 92 127 162 189 213 231 244 250 251 246 239 224 206 184 161 139 117 95 75 57 44 32 24 17 11 9 7 7 3 -1 -5 -14 -25 -41 -56 -73 -95 -116 -138 -161 -185 -201 -218 -232 -238 -244 -242 -237 -227 -212 -189 -167 -138 -108 -75 -40 -4 30 65 98 131 158 182 203 220 231 237 242 238 231 220 206 188 169 149 128 106 83 64 46 31 18 9 2 -4 -7 -9 -12 -15 -17 -24 -31 -43 -54 -70 -90 -111 -133 -154 -177 -198 -219 -236 -246 -252 -252 -249 -236 -219 -195 -168 -135 -99 -60 -21 19 57 94 125 159 182 200 217 226 232 235 228 222 214 198 186 168 152 135 116 100 84 66 52 41 29 20 12 1 -6 -12 -20 -26 -34 -41 -50 -60 -72 -89 -106 -123 -141 -161 -178 -196 -214 -229 -237 -241 -241 -238 -227 -210 -188 -160 -127 -88 -49 -9 33 73 111 148 179 203 225 236 245 248 245 237 221 205 187 167 145 126 107 91 74 61 50 40 34 26 21 17 10 5 -4 -11 -23 -32 -46 -62 -80 -96 -114 -132 -154 -169 -186 -203 -213 -226 -230 -232 -232 -227 -216 -200 -179 -154 -127 -93 -60 -22 15 56 91 127 162 190 212 233 247 252 251 246 238 221 202 184 156 134 110 89 69 53 37 28 18 15 9 7 4 2 1 -2 -12 -20 -32 -47 -65 -85 -107 -133 -155 -173 -194 -215 -229 -238 -245 -245 -242 -231 -213 -195 -171 -142 -112 -77 -42 -5 29 65 100 131 158 181 204 220 231 237 239 237 230 218 203 184 165 144 122 101 82 60 43 29 17 7 1 -6 -8 -10 -14 -15 -23 -27 -36 -48 -63 -81 -99 -123 -143 -166 -189 -209 -227 -241 -250 -253 -250 -240 -225 -203 -177 -143 -107 -71 -29 11 51 91 122 154 179 201 218 228 233 235 231 225 210 197 182 165 149 130 112 95 78 65 51 38 25 17 7 0 -6 -14 -20 -29 -34 -45 -56 -67 -81 -98 -116 -134 -151 -171 -189 -205 -221 -231 -239 -242 -240 -229 -217 -195 -167 -138 -103 -62 -21 21 64 103 141 173 199 222 237 245 247 246 237 222 207 188 168 148 127 105 89 71 59 48 38 30 25 21 15 9 5 -4 -13 -23 -36 -51 -67 -84 -101 -123 -140 -158 -179 -194 -209 -221 -227 -232 -231 -227 -219 -206 -187 -164 -137 -105 -72 -35 4 43 81 116 151 183 207 228 240 250 252 247 238 224 207 185 160 138 116 90 70 52 37 25 18 14 9 6 4 3 0 -5 -13 -23 -32 -49 -68 -88 -113 -136 -159 -182 -202 -219 -233 -244 -247 -244 -238 -224 -206 -186 -158 -128 -95 -58 -21 13 50 87 120 150 176 196 214 227 236 239 235 229 220 205 189 168 147 125 105 84 64 46 31 19 8 1 -5 -9 -12 -15 -18 -24 -29 -37 -50 -66 -81 -102 -124 -147 -168 -194 -213 -230 -242 -250 -251 -248 -236 -219 -195 -165 -132 -91 -53 -15 29 69 105 139 168 192 212 223 234 233 231 226 214 204 188 171 151 135 116 100 84 66 53 40 32 21 10 3 -7 -11 -18 -28 -35 -45 -57 -69 -83 -97 -115 -134 -152 -172 -190 -206 -220 -232 -238 -241 -237 -228 -213 -187 -164 -129 -92 -53 -11 34 74 115 151 182 209 229 242 249 248 243 230 217 198 178 155 136 113 96 76 62 51 42 32 26 20 14 10 9 -2 -10 -19 -31 -46 -62 -79 -97 -119 -140 -160 -178 -193 -208 -221 -228 -233 -233 -228 -218 -204 -186 -161 -134 -101 -66 -30 12 49 88 123 157 188 210 230 245 250 251 245 234 218 199 177 153 129 105 83 63 46 32 20 13 6 4 4 2 1 -4 -11 -17 -28 -45 -61 -83 -105 -128 -151 -175 -196 -216 -230 -241 -248 -247 -240 -227 -212 -188 -161 -129 -94 -59 -21 16 54 89 122 151 178 196 214 227 235 237 235 227 215 201 183 164 144 121 100 79 59 41 26 15 6 -1 -6 -10 -15 -17 -21 -27 -35 -47 -58 -74 -95 -114 -136 -160 -183 -205 -223 -237 -247 -253 -250 -241 -225 -203 -173 -141 -102 -63 -20 22 63 103 136 167 191 210 225 233 237 234 225 214 202 187 168 152 131 113 97 80 66 51 38 29 19 11 2 -3 -14 -22 -30 -37 -50 -61 -76 -89 -107 -126 -142 -163 -182 -198 -214 -226 -234 -240 -236 -229 -218 -200 -172 -143 -105 -67 -26 18 59 101 142 176 203 223 240 249 250 243 235 220 202 179 159 136 117 96 76 61 49 39 32 24 20 16 11 6 -3 -9 -20 -33 -47 -67 -84 -104 -122 -143 -164 -184 -199 -215 -226 -231 -235 -233 -225 -212 -196 -175 -150 -117 -83 -47 -10 30 70 106 140 173 202 224 237 248 250 247 237 224 206 186 161 136 112 88 69 51 35 22 14 6 5 4 1 -1 -5 -10 -16 -29 -43 -59 -82 -106 -128 -153 -177 -197 -218 -233 -243 -248 -248 -239 -225 -209 -184 -155 -122 -87 -45 -9 29 68 101 134 164 186 205 222 231 236 234 229 223 209 192 173 152 131 108 87 68 50 33 20 10 1 -5 -10 -14 -18 -22 -26 -33 -46 -56 -71 -90 -111 -134 -155 -181 -200 -221 -236 -247 -251 -248 -242 -224 -202 -174 -139 -101 -60 -17 28 68 106 142 174 198 215 228 234 238 231 225 213 197 180 161 143 124 105 90 73 60 46 34 26 15 7 0 -7 -14 -24 -35 -44 -56 -71 -84 -100 -120 -137 -155 -173 -194 -211 -223 -232 -238 -237 -232 -220 -201 -177 -148 -111 -71 -28 14 57 101 138 171 203 224 240 251 249 247 234 220 201 180 155 133 111 92 72 58 46 33 27 23 19 15 9 5 -2 -11 -23 -39 -52 -72 -91 -113 -132 -154 -175 -194 -208 -222 -229 -236 -236 -228 -219 -202 -182 -158 -128 -96 -59 -20 20 59 96 133 166 194 217 235 244 251 249 239 226 208 187 163 138 113 90 69 48 35 23 13 7 2 1 -1 -2 -5 -12 -19 -33 -44 -65 -84 -108 -132 -158 -181 -204 -222 -238 -248 -248 -245 -237 -221 -199 -175 -141 -108 -67 -31 9 49 87 121 153 176 200 215 227 233 236 231 224 212 196 179 156 137 113 93 73 55 38 25 12 3 -4 -7 -14 -17 -22 -26 -34 -46 -56 -73 -90 -110 -132 -156 -180 -201 -221 -236 -247 -251 -247 -237 -222 -197 -169 -133 -92 -51 -6 37 78 118 152 181 205 225 232 237 235 232 220 205 188 170 151 133 113 96 81 64 52 38 30 21 11 5 -2 -11 -18 -31 -41 -53 -69 -82 -100 -117 -135 -154 -172 -191 -208 -220 -232 -236 -236 -231 -220 -201 -179 -147 -111 -74 -30 13 57 99 139 175 201 224 242 250 250 246 235 217 200 175 153 129 106 86 67 52 40 33 27 19 18 13 8 3 -7 -15 -28 -43 -59 -80 -103 -125 -144 -166 -187 -203 -218 -228 -235 -237 -232 -223 -207 -188 -165 -134 -101 -67 -28 11 50 90 126 160 187 213 232 243 248 250 240 227 210 190 165 139 116 90 70 48 33 20 12 5 1 -1 -2 -2 -7 -11 -20 -32 -50 -69 -90 -114 -140 -165 -189 -212 -226 -242 -248 -250 -244 -235 -213 -188 -158 -125 -88 -46 -8 32 71 105 139 166 192 210 223 231 236 232 224 215 199 183 163 143 121 99 79 59 40 29 15 4 -1 -7 -14 -16 -22 -29 -36 -45 -57 -73 -91 -112 -133 -156 -180 -202 -221 -236 -246 -250 -247 -236 -220 -194 -164 -127 -87 -42 3 47 91 130 162 191 214 227 235 239 237 226 214 197 179 161 139 121 103 86 70 59 45 35 25 18 8 -2 -9 -18 -26 -36 -51 -63 -78 -95 -111 -132 -150 -169 -189 -207 -218 -230 -235 -237 -231 -220 -203 -179 -149 -114 -74 -33 11 56 99 138 174 203 227 243 250 251 246 232 217 195 170 147 126 102 80 62 47 37 29 22 18 15 11 6 -1 -9 -18 -31 -48 -68 -90 -109 -132 -156 -176 -195 -213 -225 -233 -237 -235 -225 -216 -197 -174 -145 -114 -78 -39 -1 41 78 116 151 181 209 228 237 249 248 241 228 214 191 168 142 117 91 70 50 34 22 13 5 1 0 -3 -6 -7 -14 -21 -33 -51 -69 -91 -116 -142 -168 -194 -213 -231 -245 -250 -250 -241 -231 -206 -180 -147 -111 -74 -30 9 51 87 121 154 179 202 219 227 235 233 227 219 206 189 168 150 128 105 85 66 49 31 20 11 2 -8 -11 -18 -22 -27 -35 -43 -56 -71 -89 -110 -132 -154 -178 -201 -221 -236 -245 -251 -246 -236 -217 -193 -162 -123 -82 -38 9 53 98 136 169 195 218 233 238 239 233 223 210 192 173 155 133 114 96 79 65 52 38 31 21 12 6 -2 -11 -20 -32 -45 -56 -72 -88 -107 -125 -143 -165 -184 -200 -213 -224 -233 -234 -232 -222 -207 -184 -157 -121 -82 -42 4 48 92 132 170 199 224 242 251 251 246 235 219 196 173 148 122 101 80 61 45 36 27 22 14 12 9 6 -1 -10 -20 -36 -53 -73 -93 -119 -139 -164 -184 -202 -218 -229 -237 -238 -232 -224 -207 -187 -158 -130 -94 -57 -15 24 62 103 137 169 197 218 235 244 246 245 233 218 200 176 152 125 101 78 56 36 22 12 5 1 -3 -5 -6 -11 -14 -24 -34 -47 -70 -89 -117 -141 -169 -191 -215 -234 -243 -251 -249 -243 -227 -205 -176 -143 -105 -64 -23 20 59 99 132 162 188 209 223 232 235 231 226 214 198 181 160 141 118 97 77 58 41 27 15 4 -3 -9 -15 -20 -27 -34 -42 -55 -68 -83 -104 -126 -149 -171 -193 -214 -230 -241 -248 -247 -238 -220 -199 -166 -131 -89 -43 3 47 94 133 166 196 218 233 242 240 234 223 209 191 169 151 129 110 93 75 61 47 37 27 21 11 3 -3 -14 -21 -34 -47 -61 -79 -95 -113 -134 -155 -173 -192 -207 -220 -228 -235 -235 -228 -215 -192 -168 -137 -100 -58 -16 30 76 117 154 188 217 236 249 254 250 239 222 203 180 155 129 104 84 62 50 35 25 20 15 14 9 5 -2 -9 -19 -34 -52 -73 -93 -117 -141 -166 -187 -206 -221 -234 -237 -238 -233 -222 -205 -180 -153 -121 -85 -46 -7 35 75 112 147 179 206 224 237 244 246 240 227 212 191 166 140 114 90 66 46 30 17 7 1 -3 -6 -7 -10 -12 -19 -29 -42 -61 -83 -109 -134 -160 -185 -210 -229 -242 -251 -253 -245 -231 -210 -181 -150 -110 -68 -27 17 58 97 133 166 190 207 223 230 232 231 221 209 195 176 156 135 114 94 72 55 39 25 13 2 -5 -12 -15 -22 -27 -37 -47 -59 -74 -92 -111 -134 -158 -178 -201 -220 -235 -243 -248 -244 -232 -212 -185 -151 -110 -66 -19 28 74 119 155 187 211 230 241 242 238 229 215 196 175 156 134 113 96 78 62 51 40 30 22 16 6 -2 -10 -20 -33 -46 -62 -77 -96 -115 -134 -155 -174 -192 -210 -220 -230 -235 -232 -225 -209 -189 -163 -128 -91 -47 -4 40 83 125 164 197 221 240 252 255 246 235 217 194 169 145 119 95 72 55 39 29 21 15 13 9 8 5 -5 -16 -28 -41 -62 -84 -107 -132 -158 -179 -199 -217 -230 -238 -242 -235 -225 -208 -186 -158 -127 -91 -50 -10 30 71 107 146 176 203 220 236 244 243 239 224 210 188 165 141 114 89 66 46 28 16 6 0 -3 -6 -6 -10 -17 -23 -33 -48 -67 -88 -114 -139 -166 -191 -214 -234 -246 -254 -250 -243 -224 -198 -168 -132 -92 -50 -5 39 79 117 152 179 202 216 229 234 232 224 212 199 183 162 142 122 100 80 61 44 31 17 8 -1 -10 -14 -19 -28 -37 -46 -58 -76 -93 -111 -132 -155 -180 -200 -220 -234 -245 -246 -241 -229 -210 -181 -146 -106 -59 -11 33 82 125 161 193 216 234 241 243 238 226 209 191 171 148 126 106 86 68 58 47 35 27 18 10 3 -4 -12 -24 -37 -51 -70 -88 -108 -128 -149 -170 -186 -203 -216 -229 -232 -234 -228 -212 -196 -170 -138 -101 -60 -17 29 74 118 156 191 217 239 249 253 249 237 221 198 172 146 122 95 74 55 39 29 18 14 11 9 5 2 -4 -14 -28 -45 -64 -86 -113 -136 -162 -184 -207 -224 -236 -242 -241 -234 -221 -202 -176 -147 -114 -75 -34 7 46 89 126 160 187 210 229 238 245 241 232 218 200 177 151 125 101 76 54 36 18 8 0 -5 -6 -7 -12 -15 -23 -32 -44 -61 -83 -108 -132 -161 -188 -212 -229 -244 -252 -253 -244 -228 -202 -171 -134 -93 -50 -5 39 81 119 153 182 204 221 229 234 229 224 212 195 179 157 138 116 95 77 57 40 26 16 5 -3 -13 -18 -22 -34 -43 -54 -66 -82 -100 -120 -144 -167 -189 -210 -226 -240 -244 -243 -235 -219 -195 -163 -125 -81 -34 15 62 109 146 183 209 230 241 245 239 232 214 196 177 151 129 110 90 71 58 45 35 27 18 13 6 -3 -15 -22 -38 -52 -69 -89 -109 -129 -150 -170 -187 -205 -219 -229 -232 -230 -225 -211 -190 -163 -130 -95 -50 -7 39 84 126 164 196 224 240 250 252 247 233 214 191 166 138 110 88 65 46 33 21 17 13 10 5 4 0 -11 -20 -36 -55 -76 -100 -125 -153 -177 -199 -219 -231 -240 -241 -238 -226 -207 -184 -155 -120 -85 -40 0 41 81 119 154 185 208 225 237 242 240 231 217 199 175 153 126 100 78 54 36 21 7 0 -4 -7 -10 -12 -18 -23 -34 -48 -68 -87 -112 -138 -167 -191 -214 -234 -247 -253 -250 -240 -220 -194 -160 -121 -78 -33 13 58 99 136 167 195 214 228 232 233 229 216 203 185 165 144 123 102 83 65 46 31 19 10 0 -7 -16 -21 -31 -40 -52 -63 -78 -95 -118 -140 -160 -185 -205 -222 -238 -242 -243 -235 -219 -196 -164 -125 -83 -37 13 62 109 148 182 213 232 242 246 241 230 214 192 171 148 124 104 84 69 53 42 33 23 18 12 6 -6 -14 -28 -42 -56 -76 -96 -118 -139 -158 -180 -197 -214 -226 -231 -232 -228 -217 -199 -176 -145 -111 -69 -25 21 66 109 150 184 213 236 248 256 250 237 220 198 173 145 118 92 68 48 35 24 15 11 10 6 5 -1 -7 -20 -34 -52 -74 -98 -125 -150 -177 -201 -218 -234 -245 -242 -240 -224 -207 -182 -150 -114 -76 -35 9 50 91 127 160 189 210 229 238 242 238 228 212 192 168 145 116 91 69 48 31 17 6 -1 -4 -8 -12 -13 -20 -30 -42 -58 -78 -100 -127 -152 -181 -205 -227 -241 -252 -252 -243 -229 -206 -173 -135 -91 -45 1 46 90 130 162 189 211 225 232 234 230 216 202 185 167 145 125 103 84 66 48 35 21 9 -1 -6 -14 -23 -31 -40 -52 -65 -81 -100 -120 -141 -167 -189 -207 -226 -237 -244 -241 -232 -215 -189 -155 -116 -70 -22 29 76 121 163 195 221 238 247 246 238 226 206 183 161 138 113 94 75 60 46 37 27 19 16 8 0 -7 -20 -33 -52 -68 -89 -110 -132 -154 -175 -194 -211 -223 -231 -233 -229 -219 -203 -180 -150 -114 -74 -30 14 59 103 145 181 208 232 246 252 248 241 222 202 172 147 118 92 70 50 32 21 16 9 5 7 1 -2 -9 -20 -36 -55 -78 -103 -128 -158 -183 -206 -225 -237 -243 -245 -237 -219 -198 -170 -136 -99 -58 -16 27 71 110 146 176 203 220 234 239 240 230 219 200 179 154 129 102 79 57 38 21 9 2 -3 -10 -12 -16 -22 -28 -39 -53 -72 -96 -121 -147 -176 -202 -222 -238 -249 -252 -247 -233 -208 -178 -137 -96 -49 -1 46 91 129 166 195 214 229 233 234 227 215 199 182 160 141 122 100 81 63 47 34 20 10 1 -7 -16 -23 -34 -44 -57 -71 -87 -108 -131 -152 -176 -197 -215 -232 -240 -243 -238 -225 -204 -174 -138 -93 -46 3 53 98 143 180 209 233 245 247 245 231 215 191 167 145 121 99 77 61 48 39 28 22 16 9 1 -6 -16 -32 -46 -67 -85 -108 -130 -153 -175 -195 -209 -223 -231 -233 -230 -219 -200 -177 -148 -110 -74 -28 17 64 109 146 184 216 237 248 252 247 237 218 195 168 140 113 86 60 47 31 19 12 7 5 2 2 -6 -13 -27 -43 -63 -88 -114 -142 -169 -194 -216 -232 -241 -246 -242 -228 -209 -184 -153 -118 -76 -33 11 56 93 132 166 194 214 231 237 236 233 222 204 186 161 137 109 85 61 42 25 13 2 -8 -9 -13 -15 -23 -29 -38 -54 -73 -95 -120 -146 -174 -200 -222 -237 -251 -252 -246 -230 -206 -176 -133 -90 -42 7 53 98 137 171 199 219 230 232 231 225 212 192 176 155 134 111 92 73 56 42 29 18 5 -2 -11 -20 -28 -39 -52 -64 -81 -100 -120 -141 -164 -186 -205 -223 -233 -241 -239 -229 -213 -186 -151 -110 -61 -14 36 85 128 170 203 228 243 249 247 236 220 197 173 150 122 100 79 64 49 35 29 23 19 11 4 -6 -15 -30 -46 -65 -86 -110 -133 -156 -178 -197 -213 -224 -234 -233 -229 -216 -196 -173 -140 -104 -65 -19 28 73 116 155 192 218 238 248 252 245 233 213 187 160 131 102 77 54 37 23 14 8 5 4 1 -3 -9 -19 -33 -51 -73 -101 -127 -157 -185 -207 -228 -242 -247 -246 -236 -218 -194 -161 -126 -85 -42 1 45 85 125 160 188 211 226 235 237 233 222 207 185 164 139 112 90 66 43 26 12 4 -5 -12 -15 -17 -22 -29 -41 -57 -73 -95 -120 -149 -174 -200 -225 -240 -250 -252 -245 -227 -201 -168 -128 -81 -32 18 66 110 150 181 207 222 233 235 231 220 205 186 168 145 125 104 85 65 51 37 24 12 4 -6 -14 -23 -33 -46 -60 -76 -93 -112 -135 -157 -179 -198 -218 -230 -239 -239 -231 -217 -194 -162 -123 -76 -27 24 71 118 163 196 224 242 250 248 239 223 202 178 149 126 103 80 61 48 36 28 20 16 10 2 -3 -16 -27 -46 -66 -88 -110 -134 -158 -181 -200 -218 -228 -234 -232 -228 -213 -191 -165 -132 -93 -47 -6 40 87 128 167 200 227 241 250 250 241 225 203 178 148 121 93 69 47 32 18 11 6 4 2 -1 -7 -16 -26 -43 -61 -90 -116 -146 -173 -199 -219 -239 -246 -247 -241 -227 -203 -174 -137 -96 -52 -7 36 77 117 153 186 206 223 234 236 233 222 208 188 165 141 115 89 66 44 28 14 4 -4 -10 -14 -18 -25 -31 -43 -57 -74 -98 -123 -150 -179 -204 -225 -241 -250 -251 -242 -222 -195 -158 -117 -68 -21 29 78 123 159 192 214 227 237 235 227 215 198 176 155 135 113 92 75 56 43 31 17 8 -1 -8 -19 -27 -39 -54 -71 -87 -107 -127 -149 -174 -192 -209 -226 -235 -239 -235 -220 -200 -170 -131 -88 -39 10 63 109 154 190 219 238 250 251 244 224 204 183 155 128 101 81 63 47 34 26 22 15 11 5 -3 -15 -29 -47 -66 -87 -114 -137 -160 -186 -204 -219 -231 -234 -232 -223 -210 -185 -156 -120 -80 -37 8 54 97 141 176 207 230 245 250 246 234 217 194 168 139 108 83 58 37 24 14 7 2 0 -1 -5 -10 -21 -34 -55 -77 -104 -132 -160 -189 -212 -232 -246 -249 -244 -233 -213 -183 -148 -109 -66 -18 27 72 114 149 179 204 221 230 236 233 222 209 189 167 143 118 92 68 49 27 14 4 -5 -12 -15 -20 -28 -33 -44 -60 -78 -100 -127 -154 -180 -204 -227 -242 -251 -251 -239 -220 -189 -152 -108 -58 -9 42 91 135 170 200 222 231 238 233 223 209 191 169 147 126 103 85 66 50 39 26 16 5 -5 -14 -23 -34 -46 -61 -78 -97 -120 -140 -165 -184 -204 -220 -231 -239 -236 -224 -205 -180 -143 -100 -57 -4 47 97 142 183 213 237 249 251 244 229 210 184 159 131 106 84 62 46 36 28 21 15 12 5 -2 -13 -28 -45 -65 -90 -113 -141 -165 -188 -207 -225 -231 -237 -232 -222 -204 -182 -148 -114 -73 -29 18 65 109 149 183 214 234 247 250 246 232 211 187 159 130 100 75 51 32 18 8 5 2 -2 -2 -7 -16 -28 -44 -64 -88 -117 -146 -174 -203 -223 -240 -249 -247 -239 -222 -197 -160 -123 -77 -33 15 61 103 141 174 199 218 230 236 234 225 211 193 171 147 120 97 72 51 32 18 4 -4 -11 -13 -21 -27 -33 -44 -61 -81 -100 -125 -152 -181 -205 -227 -241 -252 -247 -239 -216 -186 -146 -102 -55 -2 50 98 143 177 207 226 237 240 233 222 203 183 161 140 117 96 77 61 46 34 24 13 1 -6 -14 -25 -41 -53 -71 -90 -110 -132 -155 -174 -194 -214 -228 -234 -235 -229 -213 -190 -156 -118 -73 -24 27 78 126 168 205 229 247 252 248 237 217 192 166 139 111 87 65 49 36 26 20 17 11 6 -1 -11 -27 -42 -61 -87 -113 -138 -165 -188 -210 -225 -236 -236 -234 -220 -204 -178 -144 -110 -68 -21 23 70 114 152 188 214 235 246 247 241 226 207 182 152 123 95 67 46 28 15 6 1 -3 -3 -6 -11 -18 -32 -50 -74 -101 -127 -160 -186 -213 -232 -247 -251 -247 -233 -211 -179 -143 -100 -54 -6 42 87 126 161 188 210 227 233 233 226 214 197 178 154 129 104 80 60 40 23 9 0 -9 -15 -19 -24 -35 -45 -60 -76 -98 -123 -149 -176 -203 -222 -239 -250 -248 -237 -218 -187 -150 -103 -53 -2 50 100 143 181 209 227 238 242 232 219 202 182 157 134 113 93 72 58 43 30 22 13 3 -9 -17 -28 -43 -57 -78 -97 -118 -140 -161 -185 -204 -218 -230 -237 -233 -223 -204 -176 -141 -99 -53 -1 51 100 147 186 217 239 251 252 245 226 204 179 153 121 96 72 54 40 28 22 17 13 8 2 -7 -22 -36 -57 -80 -106 -132 -160 -184 -206 -223 -233 -237 -233 -224 -205 -179 -149 -112 -70 -26 21 68 111 151 186 213 232 244 246 242 227 206 181 151 122 95 69 42 27 15 5 2 -1 -5 -7 -13 -22 -34 -54 -76 -105 -133 -162 -194 -217 -235 -248 -250 -243 -229 -203 -170 -129 -86 -36 13 57 103 140 174 201 221 230 234 231 222 207 187 164 141 116 91 69 50 31 17 4 -5 -11 -18 -22 -33 -40 -55 -72 -93 -114 -141 -170 -192 -218 -234 -246 -248 -241 -224 -195 -160 -115 -66 -11 39 90 137 175 206 226 239 242 237 222 204 183 159 135 112 92 74 57 43 31 23 11 4 -5 -15 -29 -44 -58 -79 -98 -119 -142 -167 -187 -207 -222 -230 -236 -230 -218 -198 -166 -130 -87 -39 13 62 111 159 195 226 244 254 250 239 222 199 168 140 112 86 63 46 33 24 17 15 11 5 -2 -12 -26 -46 -69 -92 -120 -147 -173 -196 -216 -230 -238 -238 -229 -213 -192 -160 -125 -84 -39 8 53 101 140 176 205 228 240 246 242 230 211 187 160 130 100 73 49 30 15 5 -2 -3 -5 -9 -12 -21 -35 -54 -75 -102 -132 -163 -193 -215 -237 -249 -251 -245 -229 -203 -168 -125 -78 -31 19 66 109 148 179 204 221 231 233 228 217 202 181 158 131 108 83 66 44 26 10 3 -6 -13 -20 -27 -35 -46 -62 -80 -100 -127 -152 -178 -205 -224 -241 -246 -246 -234 -213 -180 -139 -92 -37 17 69 119 162 195 220 236 242 239 227 211 189 166 142 117 96 75 58 47 34 23 17 7 -3 -14 -25 -39 -56 -75 -96 -117 -141 -165 -185 -205 -219 -229 -233 -229 -219 -199 -170 -132 -90 -41 10 63 112 157 195 221 242 253 252 241 221 195 168 137 109 81 61 42 30 19 14 13 8 5 -3 -16 -27 -49 -73 -99 -126 -156 -181 -203 -222 -235 -239 -236 -225 -206 -179 -147 -109 -64 -20 28 74 119 155 190 216 235 241 243 235 221 199 173 144 114 86 62 37 22 11 1 -3 -5 -9 -12 -19 -31 -45 -68 -93 -123 -153 -183 -209 -232 -247 -251 -249 -233 -210 -176 -134 -89 -40 11 61 104 145 177 203 221 231 233 227 215 202 181 158 134 110 86 65 44 27 14 4 -7 -13 -22 -28 -37 -50 -66 -82 -105 -130 -157 -181 -207 -227 -242 -246 -243 -229 -204 -171 -130 -81 -26 27 83 129 171 206 227 242 242 237 226 205 183 156 132 108 87 67 54 39 29 20 9 4 -6 -19 -30 -47 -64 -87 -108 -133 -153 -178 -198 -215 -227 -233 -231 -223 -205 -178 -145 -105 -59 -7 44 94 143 183 215 238 250 254 244 228 204 175 144 115 88 64 45 29 20 15 10 8 4 -4 -11 -27 -46 -69 -97 -125 -152 -180 -205 -223 -235 -241 -238 -226 -207 -179 -145 -104 -60 -14 35 80 123 159 193 217 234 244 241 234 215 195 169 139 109 80 55 34 20 8 -3 -4 -8 -11 -16 -23 -34 -53 -76 -103 -132 -165 -192 -217 -238 -251 -252 -242 -227 -199 -159 -115 -68 -15 36 85 128 164 195 215 229 233 230 221 205 188 166 142 116 93 72 53 36 19 8 0 -13 -20 -27 -34 -48 -61 -81 -100 -125 -150 -174 -203 -222 -238 -246 -242 -232 -209 -177 -134 -88 -32 21 74 125 169 202 227 240 245 239 225 205 181 157 129 106 86 66 50 39 28 21 11 3 -6 -18 -32 -50 -67 -91 -112 -137 -159 -182 -203 -218 -229 -232 -232 -217 -200 -170 -135 -91 -40 9 62 111 157 196 224 243 254 250 238 220 193 162 134 103 76 55 35 26 17 11 10 7 1 -7 -20 -37 -59 -84 -110 -142 -171 -194 -218 -232 -240 -243 -231 -214 -188 -155 -117 -74 -27 20 67 112 151 186 212 230 240 242 235 218 200 171 143 115 85 61 38 18 8 -1 -8 -9 -11 -18 -25 -37 -52 -74 -101 -131 -163 -190 -220 -238 -251 -253 -246 -225 -196 -157 -112 -62 -9 41 90 135 171 199 218 230 232 227 219 202 182 159 135 113 89 65 48 29 18 5 -5 -13 -21 -28 -41 -52 -68 -87 -110 -136 -162 -185 -210 -229 -241 -244 -238 -224 -194 -159 -113 -61 -6 49 104 149 188 218 237 247 243 232 214 193 165 138 114 91 72 55 44 30 21 16 9 -2 -14 -26 -42 -64 -84 -107 -133 -156 -180 -199 -216 -228 -232 -232 -220 -198 -172 -137 -95 -45 5 55 107 152 192 222 241 250 251 239 220 195 164 133 104 75 53 35 24 15 11 6 5 0 -9 -21 -36 -60 -85 -114 -143 -176 -200 -222 -237 -243 -241 -230 -209 -182 -146 -105 -59 -13 38 81 127 165 194 218 234 240 235 229 211 189 160 133 101 76 50 30 15 4 -3 -9 -12 -15 -19 -30 -47 -65 -89 -117 -147 -180 -205 -231 -246 -254 -249 -235 -210 -172 -130 -79 -27 27 77 124 162 192 215 229 233 230 220 204 185 163 138 116 94 71 52 34 22 9 -3 -12 -19 -30 -40 -53 -68 -89 -109 -134 -158 -185 -209 -226 -240 -243 -239 -222 -194 -157 -112 -59 -5 53 105 153 193 221 238 247 244 231 212 187 162 134 107 86 66 51 38 29 23 17 6 -4 -16 -29 -50 -69 -91 -116 -142 -166 -188 -207 -220 -231 -235 -226 -212 -189 -157 -119 -75 -23 28 80 127 172 208 231 247 253 244 230 208 179 148 115 88 61 44 26 16 9 7 4 3 -6 -15 -31 -53 -74 -103 -135 -166 -196 -218 -234 -244 -245 -235 -218 -188 -152 -112 -66 -18 30 76 120 161 193 217 232 239 238 229 214 190 161 135 106 77 52 31 16 2 -5 -9 -12 -15 -23 -31 -46 -67 -91 -119 -149 -181 -209 -231 -246 -252 -245 -232 -204 -166 -120 -72 -16 38 86 132 172 200 221 233 234 229 214 198 177 153 130 107 85 62 45 30 16 4 -5 -15 -24 -33 -44 -60 -77 -99 -122 -147 -174 -196 -219 -233 -242 -239 -228 -208 -175 -131 -83 -27 29 84 133 177 214 235 246 246 237 219 195 171 142 112 91 70 53 40 30 23 16 7 -1 -12 -26 -44 -65 -87 -112 -141 -166 -187 -207 -221 -230 -233 -228 -212 -189 -159 -119 -74 -24 27 78 127 169 205 232 247 251 245 231 208 177 146 115 84 59 40 24 14 8 5 4 -1 -7 -16 -33 -53 -80 -110 -142 -173 -199 -224 -238 -245 -244 -231 -209 -180 -141 -97 -49 0 47 93 136 172 201 223 236 239 235 222 201 176 149 119 93 66 41 22 10 -2 -7 -11 -16 -19 -30 -41 -59 -79 -106 -137 -169 -197 -222 -242 -252 -252 -239 -214 -181 -137 -88 -33 19 75 121 164 197 219 231 237 230 219 204 180 159 135 110 87 66 48 33 18 7 -2 -14 -23 -32 -46 -60 -77 -100 -123 -147 -173 -197 -217 -233 -241 -237 -228 -204 -170 -131 -81 -26 33 87 139 179 215 238 247 247 237 219 194 164 136 110 84 64 47 36 28 20 14 6 -4 -15 -29 -50 -72 -94 -120 -147 -173 -197 -215 -226 -231 -232 -222 -205 -176 -144 -101 -52 -1 49 100 147 186 217 239 250 250 239 221 192 163 130 98 69 48 28 18 10 6 3 -1 -5 -12 -27 -46 -70 -99 -131 -161 -191 -217 -237 -246 -245 -237 -217 -188 -150 -106 -59 -10 41 87 131 166 199 220 232 238 235 222 205 180 152 125 95 69 47 25 10 -2 -8 -12 -15 -21 -29 -40 -57 -82 -106 -137 -167 -197 -222 -243 -249 -250 -237 -215 -177 -131 -79 -25 31 83 130 168 202 222 232 235 227 214 196 174 149 126 103 80 61 43 29 16 5 -5 -14 -24 -35 -51 -67 -86 -108 -134 -160 -185 -206 -224 -237 -239 -234 -216 -191 -154 -106 -52 4 61 112 162 201 230 245 253 245 227 204 177 147 120 93 70 51 40 29 22 17 8 2 -10 -25 -43 -63 -88 -116 -142 -168 -191 -210 -226 -235 -234 -224 -207 -180 -145 -105 -59 -10 43 95 143 181 215 238 249 249 240 220 195 165 131 101 72 47 28 18 7 4 2 0 -4 -14 -28 -47 -74 -102 -134 -166 -195 -220 -237 -247 -246 -234 -214 -181 -139 -97 -50 2 53 100 139 175 207 224 235 237 231 216 196 172 143 114 86 62 37 21 5 -3 -9 -15 -19 -25 -34 -49 -68 -93 -121 -151 -183 -211 -232 -249 -251 -245 -226 -196 -154 -105 -50 6 61 113 157 191 218 232 238 232 220 201 179 157 132 108 88 68 47 35 19 10 -1 -12 -21 -34 -49 -65 -86 -104 -129 -153 -180 -201 -220 -234 -238 -231 -218 -194 -157 -109 -59 -2 55 108 161 198 228 244 253 246 229 206 178 147 117 92 68 51 38 28 19 15 9 1 -11 -25 -44 -68 -91 -120 -147 -174 -196 -214 -227 -235 -232 -222 -200 -172 -136 -92 -46 8 58 108 152 191 222 240 250 248 234 215 184 153 123 91 64 39 21 12 4 1 1 -1 -9 -21 -37 -58 -87 -116 -151 -182 -209 -231 -246 -248 -242 -225 -197 -161 -115 -66 -15 34 84 127 166 197 218 232 235 235 219 201 177 150 123 94 68 45 24 11 0 -8 -13 -18 -25 -35 -47 -66 -89 -114 -146 -176 -206 -229 -246 -251 -246 -228 -197 -159 -109 -55 3 59 112 157 193 217 233 238 232 221 202 179 153 131 103 83 64 47 33 19 10 0 -12 -24 -35 -50 -69 -89 -112 -136 -162 -185 -205 -223 -235 -238 -229 -214 -183 -143 -98 -43 14 74 125 171 208 234 248 251 241 223 197 165 137 107 81 59 43 30 23 18 12 7 -2 -17 -31 -53 -78 -105 -134 -162 -190 -209 -223 -233 -234 -224 -209 -184 -149 -108 -61 -11 41 92 138 179 212 236 246 249 237 220 194 164 131 99 70 45 27 14 6 2 0 -3 -8 -19 -34 -53 -80 -110 -144 -174 -205 -230 -244 -252 -245 -227 -198 -164 -119 -71 -17 35 83 128 167 198 218 231 233 229 217 198 175 149 121 94 67 43 25 9 -2 -9 -15 -21 -31 -37 -50 -70 -94 -122 -151 -183 -212 -232 -246 -249 -241 -221 -188 -147 -95 -38 19 74 126 170 202 224 236 238 230 213 192 166 141 119 94 74 57 39 26 15 3 -6 -17 -27 -44 -59 -80 -103 -125 -151 -175 -200 -218 -230 -236 -234 -219 -195 -160 -115 -64 -7 51 104 157 196 227 244 253 246 229 206 176 144 112 87 62 45 33 24 19 12 7 -3 -12 -27 -48 -74 -102 -130 -159 -187 -209 -226 -235 -236 -228 -210 -186 -151 -109 -64 -11 39 91 138 180 213 233 247 247 239 219 194 162 128 97 66 42 25 12 5 0 -1 -5 -8 -20 -35 -57 -83 -115 -150 -183 -211 -234 -245 -250 -240 -222 -192 -152 -105 -54 -2 53 100 142 177 207 226 233 233 227 210 189 165 138 109 83 58 36 17 7 -4 -13 -17 -26 -33 -43 -61 -85 -109 -138 -166 -195 -221 -242 -250 -247 -231 -203 -165 -114 -63 -3 57 109 159 195 222 235 239 233 217 198 174 149 123 97 78 60 47 29 19 6 -1 -13 -24 -39 -56 -74 -98 -123 -149 -173 -197 -215 -230 -236 -233 -219 -196 -162 -118 -66 -11 45 103 153 196 226 248 252 247 229 205 174 144 113 84 62 44 30 22 17 12 5 -3 -14 -31 -51 -77 -104 -136 -164 -191 -213 -230 -237 -237 -224 -205 -176 -141 -96 -47 4 55 105 150 187 219 238 247 244 232 210 180 151 119 87 58 35 17 6 2 -1 -3 -10 -14 -26 -46 -69 -99 -132 -168 -195 -222 -243 -250 -248 -234 -207 -172 -126 -76 -21 32 83 129 168 199 217 231 230 227 216 194 173 146 117 90 66 43 26 10 -2 -9 -16 -23 -31 -44 -60 -79 -104 -132 -163 -193 -218 -238 -249 -248 -234 -209 -173 -123 -69 -10 50 105 154 192 221 236 241 233 220 198 175 148 120 97 77 58 43 29 21 10 -1 -13 -27 -42 -57 -82 -102 -128 -152 -177 -200 -218 -231 -233 -229 -215 -190 -153 -107 -55 2 59 114 164 204 232 248 252 243 225 198 167 135 103 76 53 37 25 18 12 10 5 -6 -19 -38 -61 -88 -116 -149 -177 -204 -223 -236 -237 -234 -216 -191 -157 -118 -70 -19 33 81 130 172 206 229 244 245 238 220 193 162 132 98 68 45 23 12 2 -4 -5 -8 -13 -24 -39 -60 -90 -123 -156 -189 -216 -239 -252 -249 -238 -214 -180 -136 -85 -30 24 78 124 163 195 219 229 235 226 214 195 173 147 119 92 66 45 25 11 -1 -11 -17 -25 -33 -48 -60 -81 -108 -133 -166 -193 -220 -236 -249 -248 -231 -204 -166 -116 -61 0 59 115 162 199 225 241 240 233 216 192 166 139 114 92 69 52 38 26 15 7 -1 -17 -29 -45 -66 -88 -113 -136 -165 -187 -208 -224 -233 -234 -224 -202 -171 -132 -84 -28 29 86 141 184 219 241 253 249 235 211 182 150 117 87 62 42 28 18 14 11 5 -1 -10 -29 -51 -77 -107 -140 -169 -197 -219 -231 -240 -236 -221 -200 -166 -127 -79 -28 22 75 123 167 199 224 241 246 239 222 198 169 137 103 72 45 26 9 2 -3 -4 -10 -15 -26 -39 -60 -89 -122 -155 -186 -217 -238 -251 -252 -239 -214 -178 -134 -81 -25 30 81 127 169 198 220 232 234 225 210 190 166 140 112 86 63 42 23 9 -2 -12 -20 -27 -37 -51 -68 -90 -116 -144 -172 -201 -225 -240 -248 -241 -222 -192 -149 -96 -38 23 82 133 180 213 237 241 241 225 205 182 154 127 101 76 60 45 32 22 13 2 -9 -21 -37 -57 -79 -104 -130 -154 -179 -202 -219 -231 -233 -228 -210 -183 -145 -99 -45 11 70 123 173 210 237 249 252 241 220 191 159 123 93 66 46 29 20 12 11 7 2 -11 -25 -47 -72 -102 -135 -167 -194 -219 -234 -243 -237 -226 -200 -166 -127 -79 -28 27 76 123 166 201 225 239 244 238 221 196 166 133 100 71 44 24 9 0 -5 -7 -12 -16 -28 -43 -66 -95 -126 -160 -195 -223 -242 -253 -249 -234 -207 -167 -118 -67 -9 45 101 146 182 211 227 232 231 221 203 182 156 129 101 78 53 35 15 4 -6 -15 -23 -33 -43 -59 -79 -101 -129 -157 -188 -212 -233 -243 -243 -231 -207 -168 -120 -64 -3 58 115 163 200 229 243 244 233 216 192 161 133 108 83 64 47 34 24 16 6 -6 -17 -34 -52 -74 -98 -126 -152 -174 -201 -217 -230 -235 -229 -214 -187 -150 -103 -51 4 62 120 167 204 234 251 251 241 223 191 161 125 92 67 42 28 19 14 10 6 -2 -10 -26 -47 -75 -105 -136 -167 -199 -220 -236 -242 -239 -223 -196 -160 -117 -70 -17 34 85 133 173 206 230 241 242 233 214 188 159 125 93 64 38 20 5 -1 -8 -11 -14 -19 -33 -51 -77 -102 -140 -172 -206 -231 -247 -250 -246 -223 -193 -147 -96 -39 18 76 123 166 198 220 231 231 224 210 190 167 141 112 85 65 43 23 11 -3 -10 -21 -29 -40 -54 -73 -95 -122 -151 -178 -205 -228 -242 -245 -238 -214 -179 -134 -80 -19 43 101 153 197 224 242 246 238 220 194 168 138 111 86 64 49 36 26 15 9 -3 -15 -32 -51 -74 -97 -125 -153 -177 -202 -218 -230 -231 -227 -212 -183 -146 -100 -47 7 66 121 171 208 236 249 250 239 220 190 155 122 89 61 41 24 17 11 7 5 -3 -13 -29 -52 -79 -115 -145 -176 -206 -228 -238 -242 -237 -217 -188 -149 -101 -52 1 53 104 148 186 216 234 240 239 226 204 178 145 113 81 54 31 14 2 -6 -10 -12 -20 -27 -42 -62 -91 -123 -156 -190 -219 -239 -252 -251 -236 -207 -166 -118 -61 -2 55 108 153 188 217 228 234 228 215 197 171 146 120 94 68 48 30 16 3 -9 -20 -27 -40 -51 -71 -90 -117 -145 -175 -199 -222 -239 -243 -238 -217 -184 -138 -86 -26 35 96 149 194 224 242 247 239 222 197 168 135 110 85 64 47 34 25 16 7 -3 -15 -31 -52 -73 -99 -128 -155 -181 -205 -220 -232 -233 -224 -206 -176 -139 -89 -37 22 77 130 177 214 239 251 250 236 212 182 149 112 82 54 35 19 14 8 5 1 -3 -19 -36 -60 -91 -125 -158 -188 -215 -234 -244 -241 -228 -204 -170 -127 -77 -25 30 79 129 171 203 224 238 241 230 213 187 158 127 94 63 40 19 4 -3 -10 -10 -18 -23 -36 -56 -80 -111 -144 -179 -210 -236 -250 -252 -241 -217 -178 -133 -76 -18 42 96 145 184 212 228 236 229 217 197 174 148 122 96 72 49 34 18 5 -7 -16 -26 -39 -52 -72 -93 -117 -143 -173 -199 -221 -237 -243 -237 -216 -184 -138 -85 -23 38 98 154 197 227 242 249 237 219 195 164 134 104 79 60 43 31 23 16 7 -4 -17 -35 -56 -80 -107 -134 -163 -188 -211 -225 -233 -231 -218 -198 -167 -123 -72 -21 39 95 146 191 224 244 251 246 229 202 170 134 99 70 47 26 14 8 6 4 -2 -10 -27 -48 -74 -106 -139 -173 -202 -227 -242 -246 -237 -218 -185 -145 -99 -45 8 61 112 156 192 219 233 239 235 220 196 170 138 106 75 48 26 9 -2 -9 -13 -16 -22 -34 -50 -75 -102 -133 -170 -203 -229 -248 -253 -245 -224 -190 -142 -86 -28 34 92 140 181 211 228 234 230 217 199 175 150 123 98 72 50 33 19 6 -6 -18 -26 -40 -52 -73 -95 -121 -148 -175 -200 -222 -237 -239 -232 -211 -178 -133 -79 -18 45 104 161 201 229 245 247 237 216 188 157 126 96 72 55 39 26 19 11 6 -6 -20 -40 -60 -88 -118 -147 -174 -197 -218 -227 -234 -227 -211 -185 -150 -102 -52 6 63 114 165 206 234 249 251 239 218 184 156 116 85 57 34 18 10 5 3 0 -8 -17 -35 -60 -88 -125 -161 -193 -220 -238 -248 -243 -225 -198 -160 -116 -64 -6 46 98 143 181 212 230 238 236 224 204 175 145 112 83 53 32 15 1 -6 -12 -17 -23 -32 -50 -70 -99 -131 -167 -198 -226 -245 -252 -247 -227 -191 -146 -90 -29 30 90 141 184 211 231 236 231 217 197 172 145 121 94 72 50 34 18 6 -4 -14 -27 -39 -56 -75 -98 -124 -151 -181 -207 -227 -237 -238 -230 -207 -171 -121 -66 -4 60 118 168 209 237 249 246 232 210 180 148 116 89 66 46 35 24 20 13 2 -10 -26 -46 -71 -98 -128 -157 -186 -207 -222 -233 -234 -221 -198 -169 -126 -78 -24 33 89 141 186 221 242 251 247 229 203 169 135 100 69 42 25 13 7 1 0 -5 -13 -28 -52 -80 -110 -148 -183 -212 -234 -246 -248 -234 -210 -173 -128 -76 -23 31 86 133 173 203 226 238 234 226 205 183 149 119 89 60 34 18 3 -7 -11 -17 -24 -34 -48 -68 -98 -128 -162 -195 -224 -242 -252 -247 -227 -194 -145 -90 -30 31 90 142 184 214 232 235 229 217 195 170 143 117 91 68 48 33 18 5 -6 -16 -30 -41 -61 -80 -105 -129 -157 -184 -212 -229 -238 -237 -223 -199 -160 -109 -51 12 74 133 181 217 241 251 244 229 201 173 138 106 77 56 42 30 22 14 7 -1 -15 -33 -55 -81 -112 -142 -172 -198 -218 -231 -233 -229 -212 -184 -148 -102 -48 8 64 119 166 204 233 247 250 238 214 185 151 112 81 52 30 16 6 1 1 -2 -11 -22 -41 -70 -99 -134 -171 -204 -228 -245 -248 -240 -218 -181 -138 -87 -33 23 78 127 168 201 223 234 234 224 208 184 155 124 92 65 38 18 3 -6 -12 -19 -24 -35 -50 -69 -96 -126 -159 -192 -221 -243 -252 -248 -228 -192 -145 -92 -31 35 94 144 185 216 233 236 230 214 192 167 139 114 89 65 46 29 17 5 -6 -17 -32 -46 -65 -85 -111 -139 -165 -190 -214 -230 -236 -234 -217 -186 -145 -93 -31 30 92 149 195 226 248 250 241 222 192 160 126 96 69 48 34 25 20 12 3 -4 -21 -40 -65 -95 -126 -157 -187 -209 -225 -236 -233 -219 -197 -164 -122 -73 -16 40 97 147 190 223 242 248 243 227 198 164 128 93 62 37 18 8 1 -1 -4 -7 -18 -36 -61 -90 -126 -163 -196 -222 -241 -249 -244 -223 -193 -148 -99 -43 15 70 120 163 197 221 234 235 226 208 187 157 127 97 68 43 22 6 -7 -12 -18 -27 -35 -48 -69 -95 -127 -159 -193 -221 -240 -252 -246 -228 -193 -146 -89 -26 35 97 151 190 220 234 238 228 213 188 161 135 110 82 63 46 27 15 4 -8 -19 -32 -51 -69 -94 -119 -145 -174 -199 -218 -233 -235 -229 -208 -175 -127 -76 -13 49 112 164 207 236 251 252 234 211 181 145 113 83 58 41 28 19 13 9 1 -11 -27 -52 -78 -110 -142 -173 -199 -219 -234 -238 -230 -211 -182 -142 -95 -40 16 74 124 173 210 236 248 246 233 209 177 142 106 73 44 24 11 5 -2 -3 -7 -15 -29 -52 -81 -113 -151 -183 -216 -240 -248 -247 -233 -202 -158 -109 -52 7 61 113 158 194 216 230 235 225 209 187 159 129 99 69 47 24 10 -4 -11 -17 -26 -35 -48 -69 -95 -125 -157 -191 -221 -241 -250 -247 -226 -193 -143 -86 -24 40 100 153 194 223 237 239 227 208 186 156 129 103 77 58 39 27 14 3 -9 -21 -36 -54 -74 -100 -126 -153 -180 -203 -223 -234 -235 -225 -200 -162 -112 -57 5 67 127 178 216 244 252 248 229 201 170 134 100 72 48 34 23 16 12 6 -3 -16 -36 -63 -93 -124 -157 -187 -212 -228 -237 -235 -221 -194 -161 -114 -63 -9 48 103 152 194 226 242 246 240 218 191 157 120 85 55 32 14 6 -1 -2 -7 -12 -26 -44 -69 -102 -140 -177 -208 -234 -246 -249 -238 -211 -170 -123 -66 -9 51 105 153 189 214 229 232 228 213 191 162 135 104 76 48 27 11 -1 -10 -18 -27 -37 -48 -69 -94 -125 -156 -190 -218 -238 -248 -244 -226 -193 -143 -87 -22 43 103 157 198 224 239 240 227 209 181 152 124 99 74 53 41 23 14 1 -10 -24 -38 -59 -79 -106 -133 -160 -188 -210 -226 -234 -231 -218 -191 -149 -99 -40 23 85 143 191 224 249 252 245 222 193 158 121 90 61 42 29 19 15 10 3 -8 -25 -46 -73 -105 -139 -172 -200 -223 -235 -238 -228 -210 -179 -138 -88 -35 24 81 131 175 212 235 246 242 229 204 171 137 101 68 41 19 7 0 -5 -4 -11 -19 -38 -61 -92 -127 -164 -201 -227 -245 -253 -245 -220 -184 -136 -79 -23 39 95 142 182 211 228 231 229 215 192 165 138 109 80 54 33 14 2 -10 -18 -26 -36 -47 -70 -92 -122 -155 -186 -215 -239 -249 -243 -224 -192 -146 -87 -26 43 105 156 199 226 241 241 229 206 181 151 122 97 73 53 38 25 13 3 -10 -22 -41 -61 -86 -112 -139 -165 -193 -212 -227 -234 -227 -213 -182 -138 -85 -25 37 98 154 200 233 249 250 238 214 183 147 110 81 55 35 21 16 12 6 0 -13 -29 -55 -87 -118 -152 -184 -211 -230 -238 -236 -223 -196 -160 -113 -63 -8 51 105 155 195 224 243 244 235 217 188 154 117 82 53 29 12 2 -2 -5 -9 -17 -30 -52 -79 -112 -151 -185 -218 -241 -253 -248 -229 -197 -153 -98 -38 23 78 129 173 206 225 232 231 219 198 172 145 114 86 59 38 17 4 -7 -17 -24 -34 -50 -66 -91 -120 -150 -182 -211 -234 -248 -245 -229 -196 -151 -92 -31 37 100 154 200 226 240 242 229 208 178 147 121 92 69 50 37 26 14 2 -7 -24 -42 -63 -88 -115 -143 -172 -197 -216 -231 -233 -226 -206 -174 -130 -74 -15 49 108 164 206 239 251 251 236 208 176 139 106 72 48 31 18 16 11 6 -3 -16 -35 -62 -93 -128 -162 -195 -218 -236 -239 -234 -214 -183 -144 -95 -40 18 75 126 171 208 231 244 242 228 204 172 137 101 68 42 22 6 -5 -6 -9 -16 -23 -41 -68 -96 -133 -169 -205 -230 -247 -253 -242 -212 -173 -121 -65 0 60 115 162 196 220 230 232 223 203 179 150 124 95 67 41 25 7 -4 -16 -22 -31 -45 -63 -86 -112 -144 -178 -206 -231 -244 -243 -232 -202 -159 -103 -39 28 92 148 194 226 243 244 233 208 182 153 121 92 71 52 37 24 15 4 -8 -23 -42 -63 -88 -115 -144 -173 -199 -217 -230 -234 -224 -205 -171 -126 -70 -10 54 114 167 209 239 253 249 235 206 173 135 98 69 44 26 18 10 8 3 -5 -20 -42 -67 -102 -135 -172 -202 -226 -239 -242 -231 -207 -173 -127 -75 -20 39 91 143 184 217 236 243 237 219 192 161 123 88 59 33 13 4 -4 -8 -13 -18 -31 -50 -79 -113 -149 -185 -218 -242 -253 -250 -228 -196 -147 -90 -29 34 92 145 183 213 229 233 226 210 188 161 132 105 76 53 31 14 1 -9 -19 -28 -42 -59 -80 -105 -136 -166 -198 -222 -240 -245 -236 -212 -171 -119 -55 12 76 135 185 223 240 245 234 214 188 156 125 96 71 52 38 24 18 7 -4 -21 -39 -61 -87 -114 -145 -172 -199 -216 -230 -234 -224 -204 -170 -125 -71 -10 54 114 166 210 240 252 250 232 206 172 131 97 67 42 25 15 9 7 3 -6 -20 -43 -72 -105 -142 -175 -206 -229 -243 -239 -227 -203 -166 -118 -63 -5 52 105 154 194 222 238 242 231 209 184 150 116 81 52 26 12 0 -6 -11 -14 -23 -36 -61 -90 -125 -162 -196 -227 -248 -254 -242 -217 -177 -125 -64 -1 61 119 166 202 222 234 231 217 198 174 146 118 90 63 41 23 8 -5 -14 -25 -40 -51 -69 -96 -123 -154 -184 -212 -231 -245 -239 -222 -187 -139 -80 -13 53 115 170 211 236 246 241 225 198 165 131 103 77 55 41 28 19 9 -3 -14 -34 -52 -80 -108 -138 -169 -194 -216 -228 -234 -226 -206 -174 -132 -77 -16 45 106 159 204 237 253 251 234 210 174 137 100 67 42 24 14 8 6 4 -6 -20 -42 -69 -105 -143 -176 -208 -230 -245 -242 -227 -199 -161 -111 -58 -1 57 114 159 197 225 236 237 229 209 179 146 110 76 46 24 7 -3 -9 -14 -18 -28 -42 -66 -97 -131 -169 -206 -232 -250 -254 -238 -208 -164 -108 -45 18 79 135 178 211 228 233 228 213 188 161 133 106 80 55 35 17 4 -8 -18 -29 -45 -61 -83 -109 -140 -169 -198 -222 -238 -242 -232 -206 -162 -111 -47 21 88 147 196 228 244 247 234 210 178 145 114 86 62 44 31 23 13 4 -7 -23 -45 -70 -98 -130 -159 -188 -212 -226 -234 -227 -211 -183 -141 -91 -33 29 90 148 194 229 249 251 241 218 184 145 108 74 47 26 14 9 5 3 -5 -17 -38 -66 -101 -135 -173 -207 -230 -245 -245 -232 -203 -162 -114 -59 1 58 110 158 196 223 238 240 226 206 178 143 110 77 45 23 9 -4 -9 -15 -19 -30 -45 -70 -99 -137 -174 -207 -234 -251 -251 -238 -205 -156 -98 -37 31 91 144 188 215 233 233 225 207 182 154 125 98 72 49 31 14 0 -9 -21 -34 -47 -69 -92 -120 -149 -180 -207 -228 -242 -240 -224 -192 -146 -86 -22 48 112 166 211 239 249 243 225 197 164 132 98 73 52 37 25 15 9 -2 -14 -33 -58 -83 -115 -149 -177 -202 -223 -232 -233 -219 -195 -161 -112 -56 4 66 126 176 216 242 253 245 226 196 159 121 84 53 31 17 8 4 1 -2 -15 -30 -57 -90 -127 -165 -198 -225 -243 -246 -236 -211 -173 -126 -70 -10 50 101 153 191 219 235 238 229 209 180 149 115 79 49 27 10 -1 -10 -16 -19 -31 -46 -68 -99 -134 -170 -205 -234 -248 -251 -236 -204 -157 -102 -35 31 94 147 190 217 234 233 222 205 178 148 123 94 70 48 29 14 -1 -11 -22 -36 -52 -72 -97 -123 -153 -183 -212 -231 -239 -237 -216 -182 -133 -73 -9 61 125 176 220 244 249 240 220 188 154 121 91 64 44 30 22 15 5 -5 -20 -39 -68 -95 -127 -158 -188 -211 -228 -234 -229 -209 -182 -140 -87 -28 33 93 148 195 229 249 250 239 213 179 142 104 71 42 21 9 7 4 1 -8 -23 -46 -72 -109 -147 -184 -216 -237 -248 -242 -221 -190 -143 -91 -29 28 86 138 180 211 230 236 232 214 189 159 124 90 59 32 14 1 -9 -15 -20 -28 -43 -65 -90 -124 -163 -199 -227 -247 -251 -240 -211 -167 -110 -47 19 83 140 186 218 232 236 224 207 182 153 122 95 70 48 32 15 5 -10 -22 -36 -53 -73 -98 -126 -157 -186 -209 -230 -239 -234 -215 -181 -131 -69 -3 64 128 183 222 245 250 241 219 185 150 115 84 60 41 29 20 14 6 -6 -22 -43 -71 -103 -135 -168 -196 -217 -232 -233 -225 -204 -172 -125 -73 -12 48 110 164 205 234 248 247 233 204 168 128 91 59 34 18 7 2 0 -5 -13 -29 -54 -86 -124 -161 -199 -225 -245 -249 -237 -211 -171 -121 -62 -1 58 114 160 195 222 234 235 222 204 174 141 106 74 46 23 7 -4 -13 -18 -26 -38 -54 -79 -111 -145 -183 -216 -240 -251 -245 -224 -185 -133 -69 -1 65 125 176 208 232 238 230 213 188 159 128 101 75 55 37 19 5 -4 -17 -31 -51 -69 -94 -121 -150 -184 -205 -228 -237 -236 -218 -187 -138 -80 -13 54 119 175 216 242 250 242 221 189 156 118 86 59 41 30 19 15 6 -5 -21 -41 -68 -99 -134 -167 -198 -219 -234 -235 -224 -200 -167 -124 -68 -7 55 112 165 207 235 249 245 231 199 164 126 88 56 30 16 4 0 -2 -6 -14 -33 -59 -93 -130 -170 -203 -231 -248 -247 -233 -203 -160 -106 -47 15 75 129 172 207 228 235 231 216 192 163 131 95 64 39 15 1 -7 -16 -22 -31 -45 -65 -93 -124 -160 -197 -228 -246 -251 -239 -211 -164 -106 -38 30 96 151 195 224 237 237 223 200 173 143 115 86 62 43 26 14 1 -12 -27 -41 -63 -83 -112 -141 -170 -198 -222 -235 -235 -225 -198 -156 -100 -36 34 98 158 206 237 248 247 229 200 165 127 94 67 44 29 21 15 7 -1 -15 -36 -59 -93 -128 -162 -193 -217 -231 -236 -229 -206 -173 -128 -75 -14 45 106 160 202 232 246 246 232 202 170 129 91 58 33 14 5 0 -2 -8 -15 -34 -59 -91 -130 -169 -206 -233 -249 -249 -234 -202 -158 -104 -44 20 80 133 176 208 227 234 229 212 189 156 125 92 63 36 14 -1 -9 -15 -24 -35 -49 -69 -99 -133 -167 -203 -230 -248 -250 -234 -201 -151 -92 -22 46 110 166 205 230 238 233 216 193 161 132 104 77 55 35 24 10 -3 -15 -30 -49 -69 -97 -123 -155 -184 -209 -227 -236 -232 -213 -179 -133 -74 -5 62 126 181 219 247 252 243 216 184 147 111 78 54 35 23 16 9 3 -7 -24 -49 -79 -114 -148 -183 -209 -231 -237 -233 -215 -185 -144 -92 -35 28 86 144 188 224 243 247 237 211 178 141 102 67 39 17 5 0 -3 -7 -14 -31 -48 -81 -120 -160 -196 -227 -247 -250 -240 -210 -168 -113 -52 10 72 129 173 206 227 238 230 212 190 160 128 95 64 40 18 3 -6 -15 -24 -35 -48 -70 -98 -132 -169 -200 -230 -247 -248 -233 -198 -151 -91 -22 49 114 168 207 233 242 233 216 189 159 128 98 75 51 35 22 11 -2 -14 -32 -51 -74 -100 -131 -161 -189 -213 -230 -235 -228 -207 -172 -120 -58 9 77 141 191 227 248 251 237 210 175 137 100 68 45 27 19 15 10 2 -11 -31 -58 -90 -126 -163 -193 -218 -234 -238 -229 -205 -169 -123 -65 -8 54 113 164 205 233 247 244 227 198 162 124 84 56 28 12 1 -3 -6 -9 -22 -39 -67 -99 -140 -179 -216 -238 -251 -248 -224 -188 -137 -77 -12 52 109 158 197 222 232 232 217 198 170 140 106 73 47 25 8 -6 -12 -21 -30 -46 -65 -91 -122 -157 -192 -223 -242 -248 -239 -209 -163 -105 -35 35 101 160 203 232 242 237 220 195 164 131 102 76 54 37 25 13 -1 -13 -28 -50 -74 -98 -130 -159 -190 -212 -229 -234 -226 -206 -170 -120 -60 7 75 139 191 229 250 250 236 211 176 135 100 66 43 27 18 12 8 0 -12 -33 -59 -93 -128 -165 -199 -225 -238 -239 -226 -201 -161 -113 -57 5 65 124 172 210 234 244 240 220 192 154 116 79 46 22 9 -1 -6 -6 -13 -26 -47 -74 -109 -151 -190 -223 -244 -252 -242 -214 -172 -118 -55 11 77 132 174 206 225 232 227 210 186 157 127 92 63 38 16 3 -7 -17 -27 -39 -56 -79 -108 -141 -174 -206 -233 -246 -243 -225 -188 -134 -69 0 71 137 186 221 239 242 227 205 177 144 112 84 63 42 27 15 4 -9 -23 -41 -64 -92 -122 -151 -182 -204 -225 -234 -231 -212 -179 -134 -76 -10 58 121 178 223 246 253 243 217 185 145 107 72 49 27 16 12 8 2 -11 -29 -55 -89 -124 -161 -194 -221 -237 -241 -229 -204 -166 -118 -61 1 62 120 169 209 236 243 238 219 195 156 116 80 48 24 8 -2 -7 -9 -15 -28 -48 -77 -112 -153 -191 -225 -246 -252 -241 -211 -169 -111 -48 17 83 137 183 212 230 233 225 205 179 149 118 88 60 37 16 1 -9 -20 -31 -44 -60 -83 -114 -149 -181 -214 -236 -247 -240 -216 -174 -117 -50 20 91 151 199 230 243 241 223 196 165 130 100 74 54 38 23 14 0 -11 -30 -49 -75 -104 -133 -163 -193 -216 -230 -233 -222 -197 -161 -107 -46 20 89 149 199 236 250 251 231 202 166 126 89 57 36 20 11 9 4 -3 -19 -41 -72 -107 -146 -180 -213 -231 -241 -235 -215 -179 -135 -80 -20 42 103 154 193 227 241 240 227 201 168 130 92 60 31 11 0 -6 -9 -14 -22 -42 -69 -103 -143 -181 -216 -242 -252 -247 -221 -181 -124 -59 7 76 131 178 211 229 231 225 208 182 153 121 90 63 38 19 3 -8 -17 -31 -44 -63 -86 -115 -146 -180 -212 -236 -246 -240 -214 -175 -119 -50 20 90 149 200 232 244 241 224 194 162 128 96 71 50 36 24 13 1 -11 -30 -54 -78 -109 -141 -172 -199 -219 -231 -231 -220 -192 -149 -94 -32 34 101 159 206 239 254 247 228 194 158 116 78 50 30 16 9 10 2 -9 -24 -50 -80 -120 -156 -192 -221 -239 -242 -231 -204 -165 -116 -60 5 65 124 172 209 232 242 235 218 189 152 114 76 45 22 4 -4 -8 -14 -21 -31 -54 -86 -121 -160 -200 -231 -248 -252 -235 -200 -151 -90 -23 45 108 159 198 223 234 229 213 192 164 132 101 73 46 26 10 -5 -15 -25 -39 -58 -77 -105 -138 -172 -204 -227 -242 -242 -225 -187 -136 -70 0 73 138 190 227 243 245 228 201 170 133 102 75 54 36 25 16 4 -10 -26 -46 -75 -105 -135 -166 -195 -221 -230 -233 -221 -193 -153 -101 -39 29 93 154 202 235 252 248 228 197 159 119 80 51 30 16 9 5 2 -7 -22 -48 -81 -117 -159 -194 -223 -241 -243 -232 -204 -162 -111 -51 13 72 130 176 211 233 240 234 212 184 148 109 74 42 20 4 -7 -9 -15 -21 -37 -59 -90 -129 -168 -205 -234 -252 -251 -232 -191 -138 -74 -5 65 124 172 208 229 234 225 209 182 152 120 91 63 40 23 6 -10 -19 -29 -45 -65 -90 -118 -152 -184 -214 -236 -243 -236 -210 -169 -110 -44 32 101 161 210 238 249 239 218 188 153 118 87 61 43 30 21 10 0 -15 -34 -61 -89 -122 -156 -183 -213 -227 -232 -227 -207 -170 -121 -63 3 68 132 186 225 247 251 238 209 175 133 95 60 33 18 10 6 3 -3 -18 -40 -69 -107 -145 -183 -218 -238 -245 -236 -213 -174 -123 -64 -1 62 120 166 206 229 240 236 218 189 155 116 81 49 23 5 -5 -11 -15 -21 -36 -59 -87 -125 -163 -200 -232 -251 -250 -233 -195 -142 -80 -8 60 122 173 208 228 234 226 207 180 152 121 90 63 41 21 7 -5 -18 -32 -45 -67 -92 -121 -153 -185 -214 -234 -243 -233 -206 -161 -102 -35 38 110 168 214 241 250 237 215 182 146 112 81 56 41 26 17 8 0 -17 -39 -67 -96 -130 -163 -194 -215 -230 -232 -222 -196 -155 -104 -45 21 89 149 197 234 250 249 230 199 162 120 82 50 27 13 5 4 -1 -9 -23 -48 -85 -121 -163 -200 -225 -246 -244 -229 -197 -152 -96 -34 31 90 143 187 217 235 238 227 202 171 135 98 62 36 14 -3 -8 -14 -21 -31 -48 -73 -109 -146 -185 -220 -245 -253 -244 -213 -164 -105 -34 35 102 159 198 223 235 230 212 190 159 129 101 71 48 29 12 -1 -16 -25 -43 -63 -85 -114 -145 -179 -208 -230 -240 -236 -212 -171 -115 -49 24 95 157 207 236 249 241 220 190 153 113 82 57 40 27 19 9 0 -15 -36 -64 -93 -128 -162 -194 -216 -231 -234 -223 -196 -159 -105 -46 20 86 148 196 231 248 248 230 200 161 120 81 50 27 12 6 2 0 -10 -25 -49 -85 -122 -166 -203 -231 -248 -245 -228 -194 -146 -87 -25 40 99 152 193 221 237 236 221 195 166 128 91 58 30 11 -3 -12 -18 -24 -33 -54 -81 -116 -157 -194 -227 -246 -252 -235 -201 -151 -83 -14 57 121 173 210 231 236 225 206 179 145 118 89 62 41 23 9 -5 -20 -33 -51 -74 -99 -129 -161 -190 -217 -236 -239 -225 -196 -148 -86 -14 58 127 184 227 245 247 234 206 170 133 98 69 45 30 21 13 6 -6 -24 -50 -80 -113 -152 -184 -209 -228 -232 -225 -208 -172 -126 -68 -2 65 126 179 221 245 251 238 213 175 135 94 57 32 14 6 1 -1 -8 -22 -43 -75 -113 -157 -194 -228 -244 -247 -234 -202 -157 -100 -36 30 91 145 186 218 233 235 224 200 170 133 97 64 34 12 -1 -11 -16 -23 -33 -53 -80 -114 -152 -192 -225 -245 -252 -238 -205 -153 -88 -17 55 120 175 213 232 237 225 203 177 146 114 85 63 39 23 8 -4 -20 -34 -54 -77 -104 -135 -165 -196 -220 -236 -238 -223 -191 -140 -76 -5 68 136 190 229 249 249 230 201 163 126 90 62 40 27 16 14 5 -10 -29 -56 -87 -124 -159 -191 -217 -230 -236 -224 -197 -159 -105 -47 20 84 144 195 229 247 246 230 202 161 120 80 48 24 11 3 1 -3 -13 -29 -55 -88 -127 -170 -207 -236 -248 -244 -224 -184 -133 -69 -5 60 120 168 205 229 235 229 211 182 150 114 79 48 24 7 -6 -14 -21 -30 -47 -70 -98 -135 -173 -212 -236 -250 -246 -221 -176 -115 -44 29 98 158 200 230 240 229 212 185 155 123 93 65 44 27 13 0 -14 -28 -47 -68 -97 -126 -158 -187 -214 -232 -237 -224 -196 -151 -91 -21 53 120 180 221 248 250 236 207 172 130 94 64 43 28 21 10 4 -7 -25 -52 -84 -120 -155 -191 -216 -234 -236 -225 -197 -160 -109 -48 20 83 142 192 227 246 248 228 202 162 121 82 48 25 9 2 -2 -6 -13 -28 -56 -91 -131 -174 -212 -238 -247 -244 -221 -179 -126 -62 3 67 128 175 209 230 234 228 206 179 145 108 75 43 22 5 -7 -17 -24 -34 -51 -76 -108 -143 -182 -217 -240 -251 -240 -208 -163 -98 -25 47 116 172 211 234 240 227 205 177 143 111 83 59 39 22 9 -2 -17 -33 -56 -80 -109 -140 -171 -199 -222 -236 -234 -216 -179 -129 -63 9 83 149 200 236 252 247 225 193 153 114 78 51 32 23 16 10 -2 -13 -36 -67 -102 -139 -175 -206 -227 -237 -232 -213 -177 -131 -74 -8 56 119 172 214 241 247 237 215 177 138 95 59 31 12 3 -2 -3 -11 -24 -47 -78 -117 -160 -199 -229 -249 -251 -230 -194 -143 -79 -11 56 114 166 204 225 235 227 211 183 152 114 81 50 25 7 -6 -15 -24 -33 -50 -71 -103 -137 -175 -211 -238 -249 -242 -216 -169 -107 -31 41 110 168 210 235 240 227 206 177 142 112 83 58 39 23 10 -2 -17 -35 -56 -81 -109 -143 -173 -203 -225 -234 -230 -212 -177 -121 -58 14 86 151 204 237 251 247 224 190 148 108 73 47 30 18 13 7 -3 -17 -41 -72 -106 -148 -182 -213 -232 -238 -230 -204 -168 -117 -57 8 73 132 184 220 242 246 232 205 168 125 85 50 25 10 2 -3 -8 -14 -30 -55 -91 -128 -171 -211 -238 -252 -246 -220 -177 -120 -55 14 80 138 184 212 231 231 222 198 168 137 100 67 41 18 2 -11 -18 -27 -40 -60 -86 -119 -156 -194 -225 -244 -248 -233 -193 -138 -68 5 80 144 194 226 241 238 217 191 157 123 93 66 44 29 18 4 -12 -28 -47 -71 -101 -132 -163 -193 -217 -234 -233 -217 -189 -140 -80
0.00000 0.04991 0.09963 0.14917 0.19852 0.24770 0.29670 0.34552 0.39417 0.44265 0.49096 0.53910 0.58708 0.63488 0.68253 0.73002 0.77734 0.82451 0.87152 0.91837 0.96507 1.01162 1.05802 1.10427 1.15037 1.19633 1.24214 1.28781 1.33333 1.37872 1.42396 1.46907 1.51404 1.55887 1.60357 1.64814 1.69257 1.73687 1.78105 1.82509 1.86901 1.91280 1.95646 2.00000 2.04342 2.08671 2.12988 2.17294 2.21587 2.25869 2.30139 2.34397 2.38643 2.42879 2.47103 2.51315 2.55517 2.59707 2.63886 2.68055 2.72213 2.76360 2.80496 2.84621 2.88737 2.92841 2.96936 3.01020 3.05094 3.09158 3.13212 3.17256 3.21290 3.25314 3.29329 3.33333 3.37329 3.41314 3.45290 3.49257 3.53215 3.57163 3.61102 3.65032 3.68953 3.72865 3.76767 3.80661 3.84546 3.88423 3.92291 3.96150 4.00000 4.03842 4.07675 4.11500 4.15317 4.19125 4.22925 4.26717 4.30501 4.34276 4.38044 4.41804 4.45555 4.49299 4.53035 4.56763 4.60483 4.64196 4.67901 4.71598 4.75288 4.78970 4.82645 4.86313 4.89973 4.93625 4.97271 5.00909 5.04540 5.08164 5.11780 5.15390 5.18993 5.22588 5.26177 5.29758 5.33333 5.36901 5.40463 5.44017 5.47565 5.51106 5.54640 5.58168 5.61689 5.65204 5.68712 5.72214 5.75709 5.79198 5.82681 5.86157 5.89627 5.93091 5.96549 6.00000 6.03445 6.06884 6.10317 6.13744 6.17165 6.20580 6.23989 6.27392 6.30789 6.34181 6.37566 6.40946 6.44320 6.47688 6.51050 6.54407 6.57758 6.61103 6.64443 6.67777 6.71106 6.74429 6.77747 6.81059 6.84366 6.87668 6.90964 6.94254 6.97539 7.00820 7.04094 7.07364 7.10628 7.13887 7.17141 7.20390 7.23633 7.26872 7.30105 7.33333 7.36557 7.39775 7.42988 7.46197 7.49400 7.52598 7.55792 7.58981 7.62164 7.65343 7.68518 7.71687 7.74852 7.78012 7.81167 7.84317 7.87463 7.90604 7.93741 7.96873 8.00000 8.03123 8.06241 8.09354 8.12464 8.15568 8.18668 8.21764 8.24855 8.27942 8.31024 8.34102 8.37176 8.40245 8.43310 8.46371 8.49427 8.52480 8.55527 8.58571 8.61610 8.64646 8.67677 8.70703 8.73726 8.76745 8.79759 8.82769 8.85776 8.88778 8.91776 8.94770 8.97760 9.00746 9.03728 9.06706 9.09681 9.12651 9.15617 9.18579 9.21538 9.24493 9.27443 9.30390 9.33333 9.36273 9.39208 9.42140 9.45068 9.47992 9.50912 9.53829 9.56742 9.59651 9.62557 9.65459 9.68357 9.71251 9.74142 9.77030 9.79914 9.82794 9.85670 9.88543 9.91413 9.94279 9.97141 10.00000 10.02855 10.05707 10.08556 10.11401 10.14242 10.17080 10.19915 10.22746 10.25574 10.28399 10.31220 10.34037 10.36852 10.39663 10.42471 10.45275 10.48076 10.50874 10.53669 10.56460 10.59248 10.62033 10.64814 10.67592 10.70368 10.73139 10.75908 10.78674 10.81436 10.84195 10.86951 10.89704 10.92454 10.95201 10.97944 11.00685 11.03422 11.06157 11.08888 11.11616 11.14341 11.17063 11.19783 11.22499 11.25212 11.27922 11.30629 11.33333 11.36035 11.38733 11.41428 11.44121 11.46810 11.49497 11.52180 11.54861 11.57539 11.60214 11.62886 11.65555 11.68222 11.70885 11.73546 11.76204 11.78859 11.81511 11.84161 11.86808 11.89452 11.92093 11.94731 11.97367 12.00000 12.02630 12.05258 12.07882 12.10505 12.13124 12.15741 12.18355 12.20966 12.23575 12.26181 12.28784 12.31385 12.33983 12.36578 12.39171 12.41761 12.44349 12.46934 12.49516 12.52096 12.54673 12.57248 12.59820 12.62390 12.64957 12.67521 12.70083 12.72643 12.75200 12.77754 12.80306 12.82856 12.85403 12.87947 12.90489 12.93029 12.95566 12.98101 13.00633 13.03163 13.05690 13.08215 13.10738 13.13258 13.15776 13.18291 13.20804 13.23315 13.25823 13.28329 13.30832 13.33333 13.35832 13.38329 13.40823 13.43315 13.45804 13.48291 13.50776 13.53259 13.55739 13.58217 13.60693 13.63166 13.65638 13.68107 13.70573 13.73038 13.75500 13.77960 13.80418 13.82873 13.85326 13.87778 13.90226 13.92673 13.95118 13.97560 14.00000 14.02438 14.04874 14.07307 14.09739 14.12168 14.14595 14.17020 14.19443 14.21864 14.24282 14.26699 14.29113 14.31526 14.33936 14.36344 14.38750 14.41154 14.43555 14.45955 14.48353 14.50748 14.53142 14.55533 14.57923 14.60310 14.62696 14.65079 14.67460 14.69839 14.72217 14.74592 14.76965 14.79336 14.81706 14.84073 14.86438 14.88801 14.91163 14.93522 14.95879 14.98235 15.00588 15.02940 15.05289 15.07637 15.09982 15.12326 15.14668 15.17008 15.19346 15.21682 15.24016 15.26348 15.28678 15.31007 15.33333 15.35658 15.37981 15.40302 15.42621 15.44938 15.47253 15.49566 15.51878 15.54188 15.56496 15.58802 15.61106 15.63408 15.65709 15.68007 15.70304 15.72599 15.74893 15.77184 15.79474 15.81761 15.84048 15.86332 15.88614 15.90895 15.93174 15.95451 15.97726 16.00000 16.02272 16.04542 16.06810 16.09077 16.11342 16.13605 16.15866 16.18126 16.20384 16.22640 16.24894 16.27147 16.29398 16.31647 16.33895 16.36141 16.38385 16.40628 16.42869 16.45108 16.47345 16.49581 16.51815 16.54048 16.56278 16.58507 16.60735 16.62961 16.65185 16.67407 16.69628 16.71847 16.74065 16.76281 16.78495 16.80708 16.82919 16.85128 16.87336 16.89542 16.91747 16.93950 16.96151 16.98351 17.00549 17.02746 17.04941 17.07134 17.09326 17.11517 17.13705 17.15892 17.18078 17.20262 17.22444 17.24625 17.26805 17.28982 17.31159 17.33333 17.35506 17.37678 17.39848 17.42017 17.44184 17.46349 17.48513 17.50676 17.52837 17.54996 17.57154 17.59310 17.61465 17.63619 17.65770 17.67921 17.70070 17.72217 17.74363 17.76508 17.78651 17.80792 17.82932 17.85071 17.87208 17.89344 17.91478 17.93611 17.95742 17.97872 18.00000 18.02127 18.04252 18.06376 18.08499 18.10620 18.12740 18.14858 18.16975 18.19091 18.21205 18.23317 18.25429 18.27539 18.29647 18.31754 18.33860 18.35964 18.38067 18.40168 18.42268 18.44367 18.46464 18.48560 18.50654 18.52748 18.54839 18.56930 18.59019 18.61106 18.63193 18.65277 18.67361 18.69443 18.71524 18.73604 18.75682 18.77759 18.79834 18.81908 18.83981 18.86052 18.88123 18.90191 18.92259 18.94325 18.96390 18.98453 19.00515 19.02576 19.04636 19.06694 19.08751 19.10807 19.12861 19.14914 19.16966 19.19016 19.21065 19.23113 19.25160 19.27205 19.29249 19.31292 19.33333 19.35374 19.37412 19.39450 19.41486 19.43522 19.45555 19.47588 19.49619 19.51649 19.53678 19.55706 19.57732 19.59757 19.61781 19.63803 19.65825 19.67845 19.69864 19.71881 19.73898 19.75913 19.77927 19.79940 19.81951 19.83961 19.85970 19.87978 19.89985 19.91990 19.93995 19.95998 19.97999
