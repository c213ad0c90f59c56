1 107 176 201 198 197 211 234 243 220 177 140 140 175 219 242 220 169 113 80 71 61 32 -17 -61 -70 -38 17 59 64 28 -19 -52 -62 -69 -94 -144 -203 -236 -228 -186 -150 -142 -172 -218 -248 -243 -220 -198 -196 -198 -177 -115 -17 91 170 202 199 193 201 225 237 218 177 141 138 170 220 246 232 180 123 88 72 62 31 -19 -65 -82 -49 9 55 65 33 -15 -45 -57 -62 -87 -138 -200 -238 -232 -196 -156 -151 -179 -224 -250 -243 -214 -192 -189 -190 -171 -106 -6 100 170 197 191 184 197 220 232 214 175 141 146 183 233 257 231 175 117 80 66 50 17 -34 -78 -81 -40 22 65 67 31 -15 -42 -50 -61 -97 -157 -217 -245 -231 -191 -157 -160 -194 -232 -247 -229 -199 -181 -181 -183 -153 -77 30 123 177 190 182 180 202 225 231 205 166 148 164 210 253 252 213 146 92 66 54 32 -10 -59 -88 -66 -9 54 77 60 14 -26 -46 -56 -78 -131 -196 -244 -250 -217 -171 -154 -169 -210 -237 -233 -206 -180 -177 -184 -172 -120 -27 79 153 184 180 174 193 221 239 225 188 157 158 195 238 256 224 161 101 66 50 40 4 -43 -76 -70 -20 45 83 75 29 -18 -45 -59 -79 -123 -187 -241 -257 -227 -180 -148 -158 -194 -225 -231 -209 -185 -179 -185 -182 -139 -50 57 140 180 183 180 196 226 246 233 200 162 156 187 232 250 223 161 99 64 51 40 11 -34 -69 -62 -19 46 83 75 31 -20 -53 -67 -86 -127 -188 -242 -254 -221 -171 -140 -151 -190 -225 -228 -210 -188 -184 -195 -188 -140 -48 61 147 183 187 187 205 234 251 234 192 157 154 186 230 239 209 148 92 62 54 44 11 -35 -69 -54 -4 56 82 62 10 -37 -64 -74 -94 -142 -199 -243 -245 -201 -155 -135 -158 -201 -231 -231 -210 -192 -194 -200 -184 -117 -11 99 169 195 194 197 219 243 246 217 171 143 156 198 234 232 186 125 82 65 60 39 -3 -50 -67 -39 17 66 72 32 -20 -57 -69 -77 -110 -164 -218 -242 -220 -174 -137 -142 -181 -225 -242 -228 -206 -197 -201 -196 -150 -53 59 154 196 201 197 208 233 245 225 181 141 139 177 223 241 214 155 102 74 67 55 15 -37 -70 -60 -8 46 66 44 -5 -47 -63 -70 -90 -139 -198 -234 -227 -185 -147 -144 -178 -224 -248 -236 -211 -196 -198 -195 -157 -70 45 143 195 203 194 201 221 239 224 181 144 136 169 221 247 224 168 113 82 71 56 17 -41 -77 -68 -22 40 67 46 1 -40 -56 -61 -82 -133 -194 -236 -231 -192 -155 -152 -185 -230 -250 -237 -209 -192 -192 -187 -149 -59 52 147 193 197 184 193 216 231 217 179 143 142 183 231 255 225 165 110 76 63 45 1 -54 -85 -68 -12 46 72 46 1 -38 -50 -60 -88 -144 -210 -247 -233 -190 -155 -161 -197 -236 -249 -226 -196 -181 -185 -177 -129 -32 77 158 190 185 180 194 220 231 213 172 144 159 205 250 254 210 142 88 65 53 25 -23 -71 -83 -47 17 69 76 36 -13 -39 -52 -69 -114 -181 -236 -252 -222 -176 -154 -171 -213 -238 -234 -204 -181 -179 -183 -160 -88 15 118 174 186 177 182 209 234 230 198 161 154 185 234 257 229 164 100 66 51 34 -2 -52 -80 -61 -1 60 84 59 8 -33 -54 -67 -101 -163 -228 -259 -239 -189 -153 -155 -194 -227 -231 -211 -184 -180 -185 -178 -123 -22 85 159 184 180 183 207 237 243 212 173 154 176 221 250 232 173 106 64 50 39 7 -40 -73 -63 -8 56 86 67 13 -35 -59 -72 -102 -159 -222 -257 -239 -189 -146 -148 -180 -220 -232 -212 -189 -183 -190 -186 -132 -33 75 156 186 186 188 211 244 249 218 172 151 169 215 243 225 166 103 65 54 46 15 -33 -67 -53 0 60 81 56 3 -44 -64 -78 -106 -163 -226 -251 -228 -177 -140 -142 -184 -222 -234 -216 -193 -191 -202 -187 -123 -16 96 169 195 194 199 223 247 243 206 159 145 170 217 240 214 152 96 69 61 45 10 -38 -67 -44 11 66 72 36 -19 -60 -72 -82 -119 -177 -231 -240 -207 -158 -133 -155 -203 -236 -235 -213 -197 -199 -202 -170 -82 35 138 191 200 197 208 232 245 225 178 141 144 188 232 236 193 132 84 69 65 35 -15 -59 -68 -27 33 70 53 4 -44 -63 -70 -89 -138 -201 -238 -225 -179 -140 -147 -188 -233 -246 -230 -203 -195 -200 -184 -117 -7 108 180 204 196 196 217 236 229 190 143 134 171 221 246 217 159 102 76 69 48 2 -54 -78 -51 8 60 62 20 -25 -55 -60 -75 -119 -181 -232 -233 -197 -154 -149 -183 -231 -250 -235 -206 -191 -191 -184 -129 -25 90 170 200 193 188 206 227 228 193 153 137 169 222 253 232 174 113 76 66 44 0 -56 -84 -62 0 55 66 30 -15 -45 -54 -69 -113 -180 -234 -241 -204 -165 -153 -185 -231 -249 -232 -201 -183 -186 -176 -125 -25 88 167 192 187 182 202 224 228 196 155 142 179 230 257 231 167 105 71 59 35 -10 -66 -86 -52 11 67 72 32 -16 -42 -54 -73 -125 -195 -248 -247 -205 -162 -157 -191 -231 -240 -218 -187 -178 -182 -172 -109 -5 104 170 185 179 182 207 231 229 190 155 157 197 245 255 213 143 86 59 46 19 -31 -75 -76 -27 40 81 68 19 -26 -49 -62 -96 -160 -226 -256 -236 -186 -152 -161 -201 -230 -229 -201 -177 -179 -185 -158 -78 35 132 178 180 179 195 226 242 221 178 154 173 219 252 232 173 103 64 49 35 -3 -52 -76 -51 15 74 82 44 -11 -48 -63 -83 -131 -202 -251 -250 -203 -157 -145 -175 -216 -231 -213 -189 -182 -192 -184 -121 -15 96 166 187 183 194 223 248 236 195 159 158 198 237 239 190 121 71 56 47 18 -27 -66 -56 -2 60 85 54 -4 -48 -68 -83 -119 -185 -239 -248 -210 -156 -136 -162 -207 -232 -221 -198 -188 -198 -191 -141 -39 80 161 192 193 197 224 248 242 201 154 147 184 226 237 196 129 80 62 55 31 -18 -61 -59 -11 52 77 49 -8 -51 -68 -81 -114 -176 -233 -241 -205 -155 -133 -161 -208 -237 -229 -203 -195 -201 -197 -141 -33 87 169 200 198 199 224 248 235 192 148 142 180 227 236 194 129 84 67 62 33 -20 -66 -59 -9 49 69 39 -17 -56 -68 -77 -117 -175 -230 -235 -195 -148 -141 -174 -224 -247 -232 -207 -195 -200 -186 -116 -2 115 186 203 198 203 226 239 221 172 136 147 194 240 236 185 123 82 71 58 15 -42 -74 -57 3 55 62 21 -28 -55 -61 -79 -126 -195 -236 -226 -183 -146 -156 -200 -242 -248 -221 -197 -193 -192 -157 -67 55 153 198 195 190 202 227 230 198 151 136 169 223 251 223 160 102 76 64 36 -18 -71 -79 -36 29 66 52 2 -37 -54 -60 -94 -160 -223 -241 -212 -164 -153 -183 -229 -250 -230 -199 -185 -186 -172 -109 4 116 182 193 184 189 215 232 213 169 140 160 212 254 244 187 120 78 61 40 -7 -61 -86 -53 13 65 66 25 -21 -46 -56 -83 -143 -213 -249 -230 -183 -154 -171 -213 -245 -233 -199 -180 -182 -178 -131 -29 87 165 188 180 180 206 230 227 189 152 161 207 249 250 196 124 75 55 40 0 -53 -84 -60 12 70 76 37 -16 -44 -58 -83 -144 -214 -256 -240 -188 -153 -163 -207 -236 -227 -194 -177 -183 -186 -138 -42 73 157 184 180 182 210 239 232 194 157 161 204 246 243 188 115 68 52 38 0 -50 -77 -47 20 78 81 31 -20 -53 -65 -94 -157 -226 -258 -231 -181 -146 -160 -202 -229 -219 -193 -179 -188 -186 -137 -32 83 163 185 181 193 221 247 234 189 157 164 209 243 230 167 99 60 53 36 -5 -55 -70 -28 39 83 69 15 -37 -63 -77 -111 -175 -234 -251 -215 -157 -138 -166 -211 -232 -217 -192 -188 -197 -183 -113 5 117 181 192 190 208 238 250 219 172 147 171 218 239 207 139 82 60 55 31 -19 -62 -56 -3 59 77 43 -17 -58 -73 -86 -134 -201 -244 -234 -181 -139 -144 -187 -230 -236 -211 -195 -200 -202 -159 -57 68 162 199 197 200 226 247 233 188 146 146 190 232 227 175 109 75 67 51 9 -46 -67 -35 27 69 56 1 -47 -67 -73 -106 -166 -224 -236 -199 -149 -135 -175 -225 -245 -229 -203 -197 -202 -174 -90 36 145 197 202 198 212 237 236 196 147 137 176 229 240 197 135 87 71 61 22 -37 -74 -54 7 58 60 16 -36 -60 -66 -89 -145 -211 -237 -210 -164 -142 -172 -225 -249 -235 -206 -193 -195 -175 -100 22 138 193 200 191 204 228 232 197 152 136 172 228 250 213 146 94 71 58 21 -38 -79 -65 -4 55 63 24 -26 -51 -59 -83 -140 -209 -241 -219 -170 -151 -176 -225 -250 -233 -201 -185 -190 -170 -94 24 136 191 193 183 198 222 229 197 152 144 183 238 254 213 141 89 67 49 7 -52 -86 -61 5 65 69 23 -24 -47 -55 -87 -152 -223 -247 -220 -171 -155 -186 -230 -246 -220 -188 -179 -183 -158 -75 42 145 188 183 178 200 228 228 194 154 157 201 251 248 194 123 72 56 36 -10 -64 -82 -42 31 79 67 14 -30 -52 -65 -111 -183 -245 -249 -206 -160 -157 -197 -234 -233 -202 -178 -181 -183 -141 -41 77 159 184 178 184 213 240 226 183 153 174 225 254 228 156 88 58 45 18 -34 -75 -66 -4 65 86 48 -10 -46 -61 -88 -149 -223 -259 -233 -179 -147 -165 -210 -231 -215 -188 -179 -189 -177 -103 14 123 177 184 182 205 238 245 205 162 155 195 240 239 182 110 65 52 37 -4 -54 -69 -28 46 85 65 4 -43 -65 -80 -126 -197 -249 -244 -192 -144 -148 -189 -228 -227 -200 -184 -195 -192 -142 -30 92 171 191 185 203 237 250 223 173 148 174 223 241 196 125 73 59 49 15 -38 -66 -38 28 77 68 12 -43 -68 -79 -114 -179 -238 -242 -195 -144 -141 -182 -226 -234 -211 -192 -198 -200 -154 -47 80 173 197 195 205 234 249 224 173 140 162 213 238 203 137 84 67 59 26 -29 -67 -47 16 68 63 9 -42 -67 -77 -108 -169 -230 -237 -192 -144 -139 -182 -232 -242 -221 -197 -199 -199 -148 -40 88 179 203 196 203 230 243 213 162 134 162 216 242 206 141 88 72 61 24 -37 -73 -50 13 63 56 2 -45 -63 -69 -102 -171 -228 -232 -189 -147 -149 -198 -242 -244 -217 -196 -196 -189 -128 -12 114 188 201 192 201 227 233 198 150 135 176 230 246 203 130 85 70 52 4 -57 -81 -44 26 65 47 -6 -45 -57 -69 -115 -190 -237 -229 -179 -149 -169 -218 -250 -238 -203 -190 -190 -169 -91 35 144 194 191 187 204 228 223 179 142 151 203 250 241 178 109 75 61 31 -27 -77 -76 -19 51 70 32 -18 -47 -56 -81 -149 -220 -247 -216 -168 -155 -191 -236 -244 -214 -185 -181 -183 -138 -34 88 171 190 181 184 215 233 209 163 147 182 239 257 211 138 81 57 40 -5 -63 -85 -44 30 77 62 8 -35 -53 -70 -123 -200 -251 -241 -192 -155 -170 -215 -240 -222 -187 -177 -185 -165 -83 38 141 183 180 179 205 234 227 188 154 170 223 254 228 152 88 56 43 12 -46 -80 -55 15 77 75 26 -29 -52 -69 -111 -187 -248 -250 -201 -154 -154 -197 -231 -223 -195 -179 -186 -180 -114 3 118 178 182 180 205 240 239 199 159 162 209 246 228 159 90 58 48 23 -29 -70 -55 12 74 80 32 -29 -59 -74 -111 -182 -244 -251 -202 -150 -142 -188 -223 -226 -198 -184 -192 -189 -127 -8 112 177 188 188 210 243 245 202 156 155 200 240 224 159 90 60 52 30 -24 -65 -51 16 74 76 22 -38 -65 -77 -115 -180 -238 -244 -192 -142 -143 -189 -229 -229 -201 -191 -202 -190 -118 5 125 187 193 194 220 246 239 191 146 153 201 238 216 149 90 65 59 29 -27 -66 -44 19 70 62 5 -48 -67 -80 -118 -187 -238 -229 -174 -137 -151 -204 -238 -230 -204 -196 -204 -178 -89 43 156 201 198 200 228 243 224 169 137 158 215 241 205 137 86 71 56 16 -45 -71 -37 34 68 42 -18 -56 -66 -82 -135 -203 -238 -211 -160 -139 -177 -230 -248 -225 -199 -197 -195 -146 -31 97 183 202 194 201 230 233 194 147 138 183 238 239 184 116 80 67 42 -16 -70 -69 -10 53 60 18 -34 -57 -65 -96 -166 -227 -236 -190 -151 -159 -210 -249 -241 -207 -192 -194 -170 -86 43 153 197 193 189 210 231 214 166 138 164 225 254 218 147 88 67 50 1 -62 -86 -42 33 71 46 -9 -45 -52 -76 -137 -211 -245 -218 -166 -156 -192 -238 -244 -212 -185 -183 -180 -120 -2 117 183 191 180 196 226 228 186 147 158 215 254 236 165 97 66 50 9 -50 -86 -56 19 73 64 11 -34 -50 -71 -126 -204 -251 -235 -181 -152 -179 -225 -240 -212 -181 -179 -181 -138 -33 93 172 183 175 191 224 235 201 159 160 209 251 241 171 98 60 47 15 -43 -81 -56 17 77 75 21 -33 -55 -73 -125 -203 -257 -239 -184 -149 -169 -215 -233 -209 -180 -181 -189 -151 -46 80 163 183 177 196 231 243 210 165 161 204 249 234 164 92 56 46 18 -37 -72 -48 25 81 73 13 -37 -61 -82 -134 -210 -257 -233 -177 -140 -166 -212 -231 -209 -183 -188 -194 -149 -41 89 168 188 185 207 241 245 206 159 159 203 241 221 149 82 56 49 15 -39 -69 -34 37 80 59 -4 -53 -72 -92 -148 -220 -250 -215 -157 -138 -173 -220 -231 -208 -190 -197 -194 -132 -9 117 185 193 193 221 249 236 187 145 159 210 237 201 129 76 62 51 8 -47 -65 -18 53 75 35 -26 -65 -73 -102 -167 -231 -239 -189 -140 -144 -194 -235 -233 -206 -196 -203 -181 -86 48 159 200 198 202 231 245 213 158 136 177 229 234 178 109 72 66 40 -16 -66 -56 9 63 58 3 -49 -68 -77 -121 -193 -236 -217 -164 -138 -171 -227 -248 -224 -199 -196 -195 -136 -13 118 192 202 195 212 237 226 177 136 151 210 245 216 145 90 71 58 7 -54 -77 -29 40 65 30 -28 -55 -63 -92 -158 -224 -232 -189 -147 -160 -215 -251 -240 -205 -190 -191 -158 -57 79 177 200 191 197 222 230 193 146 142 194 247 239 174 107 74 60 21 -46 -83 -56 20 69 49 -4 -43 -54 -77 -138 -213 -244 -212 -161 -157 -202 -245 -241 -205 -181 -186 -167 -83 48 155 193 186 184 214 233 206 158 145 190 244 251 188 112 72 55 21 -38 -86 -64 9 72 65 9 -35 -52 -72 -131 -213 -252 -225 -170 -156 -194 -237 -237 -201 -176 -182 -171 -99 27 139 186 181 180 209 236 216 168 150 189 247 250 189 110 66 52 20 -37 -82 -61 15 74 69 14 -34 -55 -78 -137 -218 -258 -228 -170 -150 -186 -229 -230 -198 -175 -183 -177 -101 25 137 182 179 186 218 243 221 172 154 195 242 243 175 98 58 44 16 -38 -76 -46 29 82 67 6 -44 -61 -90 -153 -229 -256 -217 -158 -146 -186 -227 -223 -192 -179 -193 -176 -91 44 149 186 185 196 230 250 214 164 156 200 243 225 152 82 57 47 15 -43 -68 -28 47 85 49 -15 -57 -74 -104 -173 -239 -247 -192 -142 -147 -197 -232 -221 -191 -189 -200 -163 -54 82 172 193 192 211 245 243 194 149 156 210 240 203 127 74 58 47 2 -52 -61 -3 63 74 19 -41 -70 -81 -121 -195 -243 -224 -164 -134 -166 -218 -239 -216 -194 -200 -196 -126 7 136 194 198 201 229 248 221 163 137 173 227 232 172 103 72 65 34 -27 -67 -45 25 69 46 -16 -58 -70 -89 -152 -221 -236 -189 -143 -149 -203 -244 -234 -205 -196 -200 -162 -50 89 183 204 195 210 236 233 180 136 150 209 244 210 138 87 69 49 -3 -64 -68 -9 55 60 9 -43 -61 -71 -118 -193 -239 -216 -161 -146 -189 -239 -248 -214 -193 -195 -174 -87 51 164 201 190 194 221 232 195 146 142 194 248 234 163 98 73 59 6 -58 -81 -36 39 67 30 -25 -52 -61 -100 -175 -234 -230 -180 -149 -180 -233 -249 -218 -189 -186 -177 -109 21 142 192 187 185 211 232 206 157 144 192 248 246 179 105 70 54 12 -54 -87 -46 32 74 45 -11 -45 -56 -94 -169 -237 -244 -190 -154 -176 -224 -243 -214 -184 -180 -177 -119 6 129 185 181 179 208 234 215 166 150 193 248 248 181 101 62 47 9 -54 -83 -43 38 81 53 -9 -46 -60 -101 -178 -248 -249 -192 -154 -169 -219 -236 -208 -177 -181 -181 -122 2 125 180 180 181 214 240 220 171 155 197 248 236 166 89 55 44 4 -54 -77 -27 53 86 47 -18 -52 -70 -113 -193 -252 -242 -182 -145 -169 -216 -231 -201 -180 -187 -185 -112 19 133 181 184 191 228 246 216 165 157 205 245 221 143 76 53 41 1 -55 -64 -6 67 81 27 -35 -62 -82 -134 -212 -252 -223 -160 -139 -177 -224 -228 -198 -186 -197 -179 -81 55 160 190 189 208 242 245 197 150 159 213 237 195 118 68 59 38 -14 -61 -51 19 74 57 -2 -55 -70 -95 -158 -227 -244 -193 -140 -145 -200 -236 -224 -196 -197 -200 -150 -26 110 188 198 197 225 248 225 167 139 175 230 229 166 98 69 61 24 -40 -68 -27 43 71 26 -36 -64 -75 -115 -185 -238 -220 -163 -138 -175 -231 -243 -216 -196 -202 -182 -89 55 168 201 196 206 235 238 187 139 149 205 244 207 132 83 72 46 -11 -67 -61 8 62 50 -11 -53 -64 -83 -146 -217 -235 -188 -144 -161 -218 -251 -231 -198 -193 -189 -127 8 139 199 196 194 218 233 204 150 139 191 244 233 165 97 72 55 2 -63 -78 -22 48 63 15 -39 -52 -67 -122 -201 -241 -211 -159 -156 -208 -246 -239 -200 -187 -187 -144 -27 108 186 195 183 204 229 215 163 142 181 243 249 184 108 69 54 9 -55 -86 -39 44 74 33 -25 -49 -61 -110 -192 -246 -227 -172 -154 -195 -240 -236 -197 -179 -184 -154 -49 87 175 188 177 195 229 223 175 148 181 242 250 190 109 65 49 9 -54 -85 -39 43 81 44 -16 -49 -63 -114 -195 -251 -236 -177 -153 -188 -232 -230 -194 -176 -184 -161 -61 76 164 183 176 198 233 232 184 153 185 240 249 182 102 59 46 10 -52 -77 -31 52 84 44 -18 -52 -72 -120 -205 -256 -233 -169 -147 -183 -228 -224 -191 -181 -189 -161 -56 80 167 185 183 208 242 233 182 154 187 239 237 166 88 53 44 7 -50 -69 -14 64 82 29 -34 -63 -82 -138 -218 -254 -218 -155 -143 -189 -229 -219 -193 -188 -198 -156 -34 103 179 189 191 225 252 226 168 150 192 238 219 144 77 57 45 3 -55 -59 6 73 70 7 -52 -72 -94 -156 -230 -244 -189 -140 -149 -205 -236 -216 -195 -198 -197 -126 13 141 197 195 204 236 247 203 151 149 204 236 197 123 73 62 41 -17 -65 -43 29 72 43 -24 -64 -74 -107 -180 -239 -222 -162 -138 -174 -231 -241 -212 -195 -202 -174 -66 80 181 203 196 216 242 227 169 133 170 227 233 171 102 73 61 16 -48 -70 -22 50 62 9 -47 -63 -77 -133 -210 -239 -196 -145 -156 -211 -249 -231 -199 -195 -191 -120 17 147 201 196 198 223 234 191 142 147 209 249 213 134 85 67 37 -28 -80 -54 21 64 38 -21 -53 -61 -99 -176 -237 -224 -168 -150 -194 -243 -243 -203 -189 -190 -149 -34 106 189 194 184 208 231 209 156 142 192 248 236 164 94 67 44 -13 -75 -75 -5 63 59 4 -41 -52 -80 -156 -232 -242 -190 -153 -180 -231 -243 -209 -183 -184 -163 -71 69 170 190 177 195 227 221 175 145 185 245 249 180 103 63 46 -2 -67 -82 -19 58 74 21 -31 -51 -77 -145 -227 -254 -208 -156 -168 -219 -239 -209 -179 -181 -173 -95 41 150 184 175 190 227 233 188 152 179 239 250 185 102 59 44 3 -57 -77 -21 60 82 31 -29 -54 -79 -146 -229 -257 -210 -156 -158 -208 -232 -209 -180 -184 -182 -111 26 143 184 178 199 236 240 197 154 175 234 242 179 97 55 46 9 -51 -69 -14 66 83 26 -37 -62 -85 -148 -228 -255 -203 -146 -154 -205 -232 -209 -184 -190 -186 -111 30 148 188 186 206 244 242 189 150 175 230 234 168 91 57 48 11 -47 -62 -4 69 73 11 -48 -70 -95 -157 -235 -244 -186 -135 -152 -212 -234 -210 -191 -201 -187 -92 56 165 196 194 215 249 234 176 143 176 231 225 155 84 65 54 5 -56 -58 8 71 54 -10 -59 -74 -99 -172 -234 -227 -168 -135 -172 -229 -238 -209 -196 -202 -169 -50 96 189 199 197 225 246 212 154 142 191 237 213 139 82 67 49 -17 -69 -51 24 68 35 -32 -62 -71 -110 -190 -238 -212 -154 -145 -198 -247 -236 -203 -196 -193 -127 13 143 200 198 201 227 232 185 136 154 217 244 196 117 77 64 21 -48 -78 -27 46 62 11 -43 -59 -77 -138 -217 -237 -190 -147 -172 -230 -249 -217 -191 -191 -167 -64 83 184 197 186 205 231 211 157 139 192 250 234 159 89 67 42 -21 -81 -67 13 67 47 -14 -48 -57 -101 -186 -244 -224 -167 -157 -207 -247 -231 -191 -183 -183 -118 16 144 193 181 187 219 227 185 146 171 238 255 194 106 65 47 0 -65 -81 -17 61 70 16 -36 -53 -84 -160 -239 -247 -190 -154 -182 -233 -232 -197 -177 -183 -150 -39 99 176 182 178 210 237 208 160 162 219 256 214 122 67 51 16 -49 -81 -35 50 84 37 -24 -53 -77 -141 -227 -256 -209 -153 -164 -216 -233 -202 -176 -184 -171 -80 64 162 183 180 207 241 227 175 157 202 251 220 135 69 50 27 -30 -74 -41 40 87 49 -22 -58 -77 -134 -216 -256 -213 -151 -149 -201 -230 -208 -183 -190 -187 -104 40 155 188 184 210 248 236 181 150 190 240 221 141 73 55 38 -17 -65 -42 33 82 47 -24 -64 -79 -126 -208 -251 -211 -147 -142 -196 -234 -218 -189 -196 -193 -111 34 156 194 191 213 248 235 175 143 181 233 221 145 78 62 46 -10 -62 -44 29 74 41 -29 -65 -78 -125 -205 -244 -203 -143 -146 -204 -239 -224 -196 -202 -192 -103 50 168 200 196 215 245 226 165 137 181 235 219 143 82 68 48 -14 -69 -45 30 69 28 -35 -66 -75 -126 -204 -237 -193 -142 -155 -217 -247 -223 -197 -197 -178 -77 78 183 201 195 216 238 211 149 140 193 242 216 134 84 69 37 -34 -77 -41 39 65 15 -42 -61 -73 -135 -217 -236 -188 -144 -175 -235 -248 -214 -192 -193 -155 -32 114 193 196 190 217 232 193 142 154 219 252 201 119 78 57 13 -59 -82 -22 56 60 4 -43 -55 -84 -163 -235 -231 -175 -153 -200 -245 -236 -196 -185 -181 -120 20 145 192 183 192 223 224 175 141 180 248 245 170 94 63 40 -21 -79 -64 16 73 48 -13 -45 -61 -115 -204 -252 -216 -160 -165 -218 -243 -211 -181 -182 -167 -72 76 170 185 177 204 236 211 161 160 216 258 213 124 66 49 12 -55 -81 -24 61 79 23 -35 -57 -87 -169 -246 -247 -185 -149 -184 -232 -224 -187 -179 -185 -136 -4 129 182 179 192 231 238 190 153 186 244 238 156 79 51 34 -20 -74 -51 34 86 52 -18 -56 -75 -138 -224 -258 -209 -150 -156 -210 -231 -202 -182 -192 -172 -66 82 173 185 186 223 248 215 160 163 220 242 184 99 57 47 7 -53 -62 5 77 68 -3 -55 -74 -112 -194 -250 -224 -156 -140 -191 -232 -216 -191 -194 -194 -109 41 159 194 191 218 249 227 168 147 197 239 202 118 67 58 30 -32 -66 -17 60 70 9 -53 -73 -97 -169 -237 -229 -162 -136 -180 -233 -230 -202 -198 -201 -131 14 148 200 195 211 244 232 171 138 178 236 219 139 78 67 42 -20 -69 -36 43 66 13 -46 -66 -84 -151 -224 -231 -172 -139 -177 -236 -240 -209 -196 -199 -136 5 144 201 196 205 237 228 170 134 173 236 227 154 89 70 47 -22 -75 -48 34 67 20 -42 -60 -77 -141 -218 -234 -180 -143 -180 -239 -245 -210 -192 -191 -134 5 145 201 191 196 228 225 171 135 179 241 236 158 90 68 42 -28 -82 -51 31 69 25 -34 -54 -72 -143 -223 -237 -184 -151 -190 -243 -239 -201 -185 -183 -124 15 148 195 183 194 225 220 167 143 191 253 236 149 83 59 27 -44 -83 -42 44 74 23 -33 -50 -79 -158 -236 -241 -182 -156 -198 -239 -227 -187 -179 -179 -107 34 154 187 177 196 230 219 165 153 209 257 219 129 70 51 10 -56 -81 -20 64 73 16 -40 -56 -97 -184 -252 -234 -169 -156 -202 -236 -213 -178 -182 -175 -85 64 164 181 178 212 241 212 161 164 228 250 191 102 57 42 -5 -66 -65 13 83 63 -7 -52 -72 -125 -217 -259 -212 -150 -157 -212 -231 -198 -179 -192 -162 -43 101 179 185 194 232 243 198 154 179 238 231 150 76 52 33 -22 -69 -34 49 84 34 -38 -67 -89 -163 -241 -241 -178 -136 -175 -225 -223 -191 -192 -196 -128 20 147 192 190 212 248 230 169 149 198 240 198 113 64 53 21 -45 -63 0 73 62 -11 -62 -76 -118 -198 -248 -209 -143 -146 -204 -237 -215 -194 -204 -177 -57 100 188 196 202 236 245 193 142 162 226 229 155 85 65 48 -12 -66 -41 39 71 17 -46 -67 -87 -153 -230 -229 -166 -137 -183 -240 -235 -205 -197 -196 -110 44 170 202 197 216 242 210 147 143 204 242 197 115 72 62 13 -56 -69 1 64 43 -24 -58 -70 -117 -202 -238 -193 -143 -169 -231 -247 -213 -193 -197 -143 -5 142 201 193 199 232 222 164 135 187 245 226 143 85 66 27 -45 -82 -27 52 60 -1 -48 -57 -94 -179 -240 -215 -157 -160 -220 -249 -220 -188 -187 -159 -39 111 190 189 187 218 227 182 139 176 243 246 165 89 63 33 -37 -85 -46 42 72 18 -35 -54 -82 -164 -242 -232 -171 -157 -206 -246 -220 -183 -185 -167 -67 84 178 185 181 211 231 194 148 174 242 250 173 91 57 34 -29 -84 -50 39 80 33 -29 -52 -84 -164 -243 -243 -181 -153 -197 -238 -214 -180 -180 -173 -84 66 167 181 178 214 241 204 158 174 237 248 170 86 53 33 -24 -78 -48 42 87 37 -32 -58 -87 -167 -247 -245 -177 -147 -188 -230 -214 -179 -184 -181 -90 60 165 184 184 221 245 210 158 172 232 241 162 80 52 36 -21 -71 -35 50 85 27 -40 -67 -95 -175 -249 -236 -166 -139 -188 -229 -213 -185 -196 -186 -85 71 172 188 192 229 250 202 151 171 230 226 150 78 58 38 -22 -64 -25 58 76 10 -51 -74 -104 -183 -246 -221 -150 -141 -199 -235 -216 -192 -202 -176 -56 100 189 195 201 240 242 184 142 176 232 219 136 75 63 35 -33 -67 -13 62 60 -9 -61 -73 -112 -195 -240 -200 -140 -153 -219 -242 -214 -197 -204 -153 -11 139 202 198 209 241 226 160 136 191 242 204 121 74 63 18 -55 -67 4 65 39 -28 -62 -72 -127 -210 -235 -182 -142 -181 -240 -240 -206 -195 -190 -108 51 174 203 193 213 234 199 140 151 219 246 182 103 72 51 -15 -76 -55 29 66 17 -42 -58 -81 -157 -232 -224 -165 -154 -213 -250 -225 -193 -191 -161 -43 111 192 189 190 222 225 172 139 185 249 231 146 82 62 21 -55 -85 -17 62 57 -4 -45 -59 -111 -203 -248 -204 -153 -180 -237 -240 -198 -182 -182 -115 30 158 189 178 200 231 209 155 158 230 256 190 100 63 38 -23 -84 -57 33 78 32 -29 -51 -81 -167 -246 -236 -173 -158 -207 -240 -208 -176 -183 -159 -43 106 181 178 185 227 232 180 153 200 256 218 128 65 47 6 -63 -71 4 81 61 -12 -51 -73 -137 -229 -256 -194 -148 -179 -227 -219 -184 -183 -182 -102 48 161 183 184 217 246 209 158 175 239 235 152 75 51 29 -34 -72 -19 66 77 10 -50 -71 -117 -207 -255 -213 -147 -156 -211 -228 -197 -184 -196 -143 2 140 190 187 214 248 226 165 157 215 238 172 88 56 43 -9 -65 -37 49 79 21 -47 -74 -101 -183 -248 -220 -150 -143 -201 -236 -212 -190 -202 -165 -31 124 195 192 209 246 234 170 144 199 238 190 103 65 53 7 -58 -52 30 73 26 -45 -69 -92 -163 -234 -223 -156 -139 -196 -239 -223 -196 -202 -174 -45 116 196 197 207 240 232 165 136 187 240 204 119 75 61 14 -57 -60 13 69 28 -39 -64 -80 -147 -226 -226 -161 -143 -200 -248 -227 -199 -199 -172 -45 115 197 198 199 231 225 164 135 188 243 215 127 78 64 12 -61 -69 9 67 33 -35 -59 -73 -144 -225 -229 -169 -151 -208 -250 -228 -192 -189 -164 -37 118 197 190 194 225 219 164 140 199 252 215 126 75 56 1 -72 -71 14 69 35 -30 -52 -74 -151 -234 -231 -169 -158 -211 -247 -217 -183 -186 -149 -23 126 190 182 191 226 219 162 151 215 258 206 112 65 45 -17 -81 -60 30 77 31 -31 -52 -85 -172 -247 -230 -166 -162 -216 -240 -201 -178 -184 -138 -1 136 186 177 196 234 216 162 165 229 252 181 91 55 30 -32 -83 -38 56 79 18 -42 -61 -108 -201 -259 -218 -154 -168 -220 -228 -189 -178 -187 -119 32 154 181 180 213 244 209 158 177 239 233 146 72 49 20 -47 -72 -6 77 69 -6 -56 -77 -138 -230 -252 -188 -141 -177 -228 -217 -185 -189 -184 -84 79 174 188 194 235 244 187 152 192 242 202 111 60 49 6 -59 -52 31 84 36 -38 -69 -95 -174 -244 -228 -156 -142 -200 -233 -209 -191 -202 -160 -21 132 194 191 214 251 226 159 151 213 235 167 86 63 46 -18 -66 -24 59 65 -6 -61 -76 -120 -206 -244 -190 -135 -166 -228 -233 -201 -196 -195 -102 63 180 200 200 232 240 184 136 173 234 213 129 76 63 22 -51 -62 14 68 30 -40 -64 -83 -157 -231 -221 -156 -144 -210 -249 -221 -197 -201 -154 -7 147 201 194 210 238 207 143 146 215 243 175 99 70 45 -27 -78 -32 51 55 -12 -53 -64 -113 -202 -236 -186 -145 -188 -246 -239 -199 -193 -177 -67 97 193 197 192 225 223 165 139 195 251 214 124 74 54 -5 -76 -63 26 69 20 -37 -54 -86 -174 -240 -216 -158 -170 -232 -245 -203 -184 -182 -109 47 171 192 183 210 229 189 144 178 249 237 148 78 55 12 -64 -76 4 73 47 -21 -50 -72 -153 -240 -237 -171 -160 -214 -242 -208 -179 -183 -139 0 140 187 175 200 234 207 156 169 240 250 163 79 52 23 -50 -81 -11 73 64 -4 -47 -68 -139 -234 -252 -184 -151 -195 -235 -210 -179 -186 -160 -36 115 181 176 199 239 226 166 163 227 247 173 81 51 28 -35 -74 -19 70 74 1 -53 -72 -134 -228 -253 -190 -141 -180 -230 -214 -182 -190 -175 -59 99 182 184 201 244 234 173 154 214 241 175 87 55 38 -23 -70 -21 66 73 -2 -57 -78 -131 -223 -249 -185 -135 -175 -230 -220 -188 -197 -184 -67 96 186 191 205 246 235 170 149 205 239 178 91 60 46 -15 -69 -25 61 67 -7 -64 -77 -129 -215 -243 -179 -133 -176 -234 -226 -196 -202 -180 -57 107 195 198 209 244 226 160 143 205 237 174 93 67 50 -19 -69 -24 56 54 -15 -61 -74 -126 -214 -235 -173 -137 -187 -243 -228 -196 -201 -169 -35 128 201 195 210 240 214 145 146 213 239 173 93 70 42 -33 -75 -20 58 47 -22 -58 -70 -133 -218 -229 -166 -147 -207 -250 -224 -194 -195 -146 -1 152 202 189 209 231 197 139 160 232 240 159 88 65 24 -55 -78 -6 66 39 -27 -55 -75 -154 -236 -225 -162 -162 -225 -247 -209 -186 -185 -115 42 168 195 184 213 229 182 142 184 253 228 135 74 53 -2 -76 -67 26 75 27 -34 -55 -92 -188 -251 -214 -155 -179 -236 -234 -190 -179 -173 -77 83 182 182 183 222 227 171 153 214 256 196 103 59 35 -31 -84 -34 59 74 5 -45 -64 -127 -224 -254 -190 -153 -194 -236 -211 -176 -185 -155 -26 125 184 176 199 239 217 160 173 237 239 152 69 46 11 -57 -71 12 85 51 -25 -59 -90 -175 -254 -230 -157 -154 -212 -229 -193 -183 -190 -118 42 162 186 185 229 244 191 153 198 244 199 100 55 44 -13 -69 -32 59 78 9 -54 -75 -128 -222 -251 -187 -137 -180 -228 -217 -187 -197 -176 -46 116 189 190 215 251 222 157 161 226 228 144 72 57 27 -45 -60 15 78 39 -38 -70 -96 -173 -244 -216 -144 -148 -215 -235 -203 -195 -198 -112 59 179 197 201 237 240 176 140 190 238 188 99 68 52 -12 -67 -26 58 58 -16 -63 -77 -131 -218 -231 -166 -138 -195 -244 -223 -197 -205 -150 1 154 202 195 220 242 193 136 165 234 221 134 77 64 12 -61 -59 25 68 10 -50 -64 -102 -190 -238 -191 -143 -180 -244 -237 -199 -196 -174 -43 122 201 192 204 235 208 144 150 225 243 167 90 67 28 -52 -78 -3 65 34 -34 -57 -78 -163 -236 -215 -155 -168 -235 -243 -200 -187 -179 -80 87 188 190 187 222 218 160 147 217 254 191 99 64 32 -42 -84 -20 63 53 -13 -50 -68 -145 -238 -233 -168 -162 -221 -242 -200 -178 -181 -107 54 173 187 180 216 229 176 149 210 258 202 104 58 34 -35 -86 -30 63 70 -2 -47 -67 -142 -237 -245 -176 -157 -210 -239 -201 -175 -184 -124 29 157 184 179 219 236 186 154 204 255 204 104 56 36 -28 -79 -30 65 77 3 -49 -72 -141 -235 -248 -174 -147 -200 -232 -201 -179 -191 -137 16 150 182 184 224 244 194 155 197 249 199 102 53 40 -18 -71 -25 66 76 -2 -58 -77 -145 -240 -242 -172 -139 -195 -232 -203 -185 -198 -142 18 156 190 192 230 247 189 149 192 241 192 98 58 45 -16 -66 -22 65 65 -14 -64 -82 -148 -234 -230 -157 -139 -198 -235 -208 -194 -203 -132 36 169 199 198 237 242 180 140 194 240 183 95 65 47 -19 -66 -14 64 51 -27 -69 -85 -154 -233 -220 -148 -145 -216 -243 -210 -197 -197 -105 68 187 200 202 238 228 158 137 205 241 174 94 70 42 -34 -71 -6 66 37 -39 -65 -84 -165 -235 -208 -145 -165 -234 -243 -204 -197 -181 -65 110 199 195 204 235 211 145 151 225 239 160 86 65 22 -58 -72 13 67 21 -43 -57 -94 -188 -240 -195 -148 -188 -247 -230 -193 -189 -155 -15 143 198 185 205 231 191 139 176 248 229 134 75 53 -8 -80 -54 40 67 5 -44 -59 -122 -219 -243 -181 -158 -210 -246 -207 -182 -183 -119 40 170 189 180 215 230 173 146 212 257 197 101 61 31 -43 -85 -17 73 57 -15 -50 -77 -164 -247 -230 -163 -167 -227 -230 -186 -179 -174 -69 94 182 180 193 234 220 160 171 239 242 146 70 47 3 -69 -62 33 85 30 -38 -62 -114 -214 -255 -196 -147 -188 -234 -207 -178 -188 -148 -1 143 184 180 218 245 196 154 200 248 195 96 52 36 -29 -74 -14 75 66 -16 -59 -84 -166 -248 -230 -153 -152 -214 -228 -192 -191 -189 -86 83 181 187 205 248 227 162 163 228 228 138 66 52 14 -55 -48 41 79 15 -55 -76 -125 -219 -246 -179 -135 -185 -235 -213 -192 -201 -148 14 160 194 197 234 243 183 143 193 240 179 92 61 42 -25 -65 -1 70 40 -38 -68 -94 -175 -241 -205 -140 -162 -228 -235 -199 -202 -179 -47 125 200 196 217 247 202 139 165 232 215 126 74 60 3 -69 -39 47 59 -14 -64 -73 -133 -221 -223 -156 -151 -219 -248 -211 -196 -191 -92 84 191 200 203 235 216 147 147 221 241 157 87 65 19 -61 -67 21 65 10 -49 -61 -107 -201 -237 -179 -147 -205 -251 -220 -193 -192 -124 43 178 193 188 221 224 161 144 211 251 185 98 65 30 -53 -79 -1 69 32 -33 -53 -88 -187 -249 -200 -153 -193 -248 -224 -183 -186 -143 8 154 191 180 210 230 181 144 204 258 202 104 60 33 -44 -84 -12 72 51 -22 -51 -82 -176 -252 -219 -157 -181 -237 -225 -180 -182 -155 -22 135 185 176 207 237 195 150 198 255 207 106 57 32 -35 -82 -17 74 64 -14 -53 -82 -175 -253 -225 -155 -169 -229 -222 -181 -184 -165 -41 120 183 177 209 244 205 155 192 250 206 103 53 35 -26 -77 -15 75 66 -16 -62 -88 -174 -251 -222 -150 -162 -220 -222 -186 -190 -176 -50 116 186 184 216 250 208 150 185 241 200 102 55 43 -20 -71 -12 75 58 -25 -67 -92 -176 -248 -214 -141 -159 -222 -224 -192 -198 -179 -43 126 192 193 223 250 198 144 183 238 193 100 62 48 -19 -65 -8 72 45 -38 -70 -96 -180 -243 -201 -136 -166 -232 -226 -197 -201 -168 -19 146 200 197 228 243 184 137 186 239 187 97 68 45 -29 -69 -3 70 31 -45 -68 -97 -183 -239 -190 -139 -184 -244 -228 -197 -202 -146 19 170 202 197 229 229 165 137 202 244 179 95 69 32 -49 -71 10 67 17 -46 -62 -102 -201 -237 -178 -147 -206 -251 -220 -190 -191 -110 62 187 194 194 228 216 150 150 226 245 161 85 61 8 -73 -64 32 66 3 -47 -59 -124 -222 -235 -169 -160 -226 -246 -202 -185 -175 -67 104 189 181 196 229 202 146 176 250 230 130 69 46 -25 -85 -36 59 61 -11 -49 -72 -162 -247 -224 -161 -177 -237 -225 -182 -182 -156 -16 139 187 177 210 233 186 151 208 255 193 94 54 22 -53 -75 6 81 44 -30 -56 -102 -205 -257 -197 -150 -195 -235 -203 -176 -187 -121 43 167 181 189 232 232 169 166 235 239 142 64 46 -1 -67 -47 54 79 7 -52 -74 -152 -245 -238 -161 -155 -215 -226 -187 -187 -181 -62 106 181 181 212 251 206 151 189 244 196 94 55 37 -30 -67 4 80 46 -38 -69 -105 -199 -252 -193 -136 -177 -232 -211 -189 -200 -140 26 166 194 198 241 237 168 153 217 229 143 70 58 14 -56 -44 48 69 -7 -66 -81 -148 -236 -222 -148 -149 -218 -234 -202 -201 -185 -54 121 199 194 222 247 191 137 180 239 190 100 69 45 -31 -68 3 69 26 -51 -69 -103 -197 -237 -176 -139 -195 -246 -219 -196 -198 -114 64 190 198 204 237 214 144 154 229 230 135 77 63 0 -72 -41 51 53 -23 -61 -77 -155 -236 -207 -145 -175 -243 -236 -197 -194 -149 6 164 202 189 221 227 162 140 211 250 174 92 65 21 -63 -68 24 67 5 -46 -61 -123 -222 -232 -166 -164 -231 -245 -199 -185 -169 -46 126 194 181 203 232 186 141 193 257 205 106 63 32 -51 -83 0 74 36 -33 -53 -102 -208 -249 -187 -156 -213 -243 -202 -180 -181 -87 83 182 181 192 232 208 151 180 253 224 118 62 36 -34 -84 -16 74 54 -20 -56 -93 -193 -257 -206 -151 -192 -239 -204 -176 -185 -120 47 168 179 188 235 225 164 171 241 231 127 60 41 -18 -76 -27 71 68 -13 -59 -90 -182 -259 -213 -148 -177 -229 -210 -180 -192 -142 18 159 184 189 238 237 171 162 228 230 134 62 48 -1 -66 -30 65 71 -14 -62 -88 -174 -250 -216 -143 -163 -225 -218 -186 -197 -160 3 155 191 195 239 240 172 153 218 229 139 68 53 10 -61 -35 60 66 -17 -65 -86 -165 -244 -210 -140 -161 -229 -225 -194 -202 -161 3 158 199 199 238 234 166 143 214 231 146 73 63 12 -62 -41 51 60 -20 -66 -84 -158 -236 -204 -138 -166 -235 -231 -197 -201 -152 14 170 202 199 234 227 157 144 216 236 149 80 63 7 -68 -41 49 54 -21 -61 -76 -158 -236 -200 -143 -181 -247 -230 -196 -194 -137 36 180 200 195 230 217 148 151 231 238 145 80 60 -7 -79 -41 54 49 -24 -55 -78 -171 -242 -201 -148 -195 -251 -220 -186 -188 -115 61 185 191 190 228 208 147 165 247 231 132 72 48 -28 -88 -24 65 46 -25 -53 -88 -192 -248 -192 -153 -207 -246 -207 -180 -178 -88 87 185 181 194 233 202 148 186 256 214 109 58 29 -50 -82 4 79 35 -33 -56 -115 -222 -249 -179 -157 -215 -233 -187 -179 -173 -56 114 183 176 207 241 192 155 211 253 180 80 48 12 -63 -61 41 83 15 -47 -73 -149 -245 -236 -159 -162 -223 -222 -181 -186 -161 -13 145 183 185 228 238 174 160 226 237 138 62 48 -6 -70 -28 69 68 -16 -64 -94 -188 -255 -204 -140 -177 -231 -208 -185 -198 -128 49 173 189 204 248 222 155 170 237 203 102 59 42 -26 -66 8 82 30 -48 -75 -121 -219 -241 -165 -139 -205 -234 -201 -198 -190 -64 118 197 195 226 246 185 142 195 237 165 80 63 27 -52 -49 43 66 -10 -64 -81 -154 -236 -209 -140 -165 -233 -231 -197 -204 -147 27 175 201 203 238 223 149 151 228 223 127 75 58 -12 -72 -17 63 33 -44 -64 -99 -196 -236 -170 -145 -211 -248 -211 -196 -186 -64 120 201 194 213 233 180 136 195 246 185 97 68 26 -64 -66 28 62 -5 -54 -68 -142 -233 -216 -151 -180 -246 -231 -190 -190 -133 39 178 192 190 227 210 146 164 244 232 128 71 46 -30 -87 -15 68 37 -32 -54 -100 -206 -244 -179 -159 -222 -244 -195 -182 -168 -40 131 190 178 208 229 175 151 222 254 170 81 52 -3 -79 -53 52 70 -6 -48 -76 -174 -254 -213 -154 -190 -239 -207 -176 -184 -106 69 178 175 194 237 207 156 195 254 202 94 53 22 -56 -69 27 85 24 -45 -68 -141 -243 -237 -159 -164 -224 -219 -179 -189 -151 6 151 183 186 234 232 168 170 239 224 118 57 39 -28 -72 1 82 45 -36 -67 -118 -223 -249 -172 -144 -204 -229 -189 -191 -182 -50 126 188 186 230 245 182 153 217 233 141 66 51 1 -66 -22 69 57 -29 -69 -102 -197 -248 -183 -133 -189 -235 -204 -193 -196 -87 99 193 194 222 249 193 141 195 238 166 79 61 24 -56 -43 52 64 -21 -68 -89 -171 -241 -196 -133 -179 -240 -217 -194 -200 -111 78 192 196 215 244 199 137 182 239 186 95 70 33 -49 -59 32 64 -9 -61 -75 -149 -231 -205 -141 -177 -244 -229 -197 -200 -123 61 190 198 205 237 201 136 172 245 205 106 72 37 -49 -72 17 64 4 -53 -66 -136 -229 -218 -150 -177 -244 -231 -191 -190 -125 51 184 193 195 229 202 139 175 250 214 115 69 35 -52 -78 12 71 13 -46 -58 -132 -233 -226 -159 -178 -243 -228 -184 -184 -128 44 176 185 187 226 206 146 179 254 217 110 63 28 -55 -82 15 75 22 -41 -63 -140 -239 -232 -161 -176 -236 -219 -178 -184 -129 41 169 180 189 231 213 153 188 254 209 99 53 22 -58 -69 29 84 20 -44 -69 -152 -249 -230 -155 -174 -231 -212 -177 -188 -127 46 169 178 197 242 213 157 192 250 192 87 51 19 -56 -58 45 82 5 -54 -82 -167 -252 -216 -143 -174 -230 -207 -182 -195 -118 63 178 185 209 249 204 150 196 244 173 77 52 17 -58 -43 55 72 -14 -65 -94 -185 -250 -197 -135 -182 -235 -204 -192 -198 -94 95 189 192 224 250 189 145 203 236 154 74 58 9 -62 -30 64 51 -33 -72 -102 -196 -241 -176 -137 -202 -239 -205 -199 -186 -50 134 203 196 233 240 165 144 217 227 136 74 58 -7 -70 -13 66 28 -50 -68 -113 -212 -228 -157 -151 -228 -241 -200 -200 -160 8 172 201 199 233 215 143 158 236 216 117 74 46 -38 -74 10 66 6 -54 -67 -134 -227 -216 -147 -179 -246 -229 -192 -193 -113 71 191 190 202 232 190 135 191 252 192 98 66 16 -71 -61 38 62 -14 -52 -74 -172 -243 -197 -153 -206 -248 -204 -184 -175 -53 125 193 182 209 227 167 147 229 248 150 75 49 -21 -87 -23 68 46 -31 -54 -108 -218 -245 -173 -165 -229 -229 -183 -184 -147 15 161 181 184 228 214 154 180 255 213 104 56 23 -60 -71 32 82 13 -48 -73 -162 -254 -220 -153 -187 -234 -203 -176 -184 -95 86 181 178 207 243 193 155 218 247 154 66 44 -10 -75 -23 78 59 -27 -65 -112 -220 -253 -173 -149 -210 -226 -184 -188 -165 -12 148 186 192 242 232 160 174 240 204 96 54 33 -43 -59 36 82 4 -59 -82 -165 -250 -210 -136 -176 -234 -208 -189 -200 -102 88 189 191 222 250 189 147 207 233 144 67 55 0 -66 -16 72 40 -44 -72 -119 -217 -232 -157 -147 -219 -231 -198 -202 -162 13 170 198 207 243 216 143 168 238 193 96 67 36 -49 -53 38 60 -19 -65 -85 -172 -240 -186 -137 -197 -246 -214 -196 -189 -56 134 203 195 227 230 159 142 221 230 134 76 54 -21 -76 -2 66 15 -52 -66 -128 -225 -215 -150 -175 -247 -230 -194 -193 -107 80 196 192 206 235 181 135 203 250 172 88 63 -1 -78 -40 56 45 -34 -53 -95 -203 -238 -170 -162 -233 -241 -193 -189 -145 25 172 189 190 227 206 145 181 256 206 102 62 17 -71 -66 39 66 -8 -50 -77 -180 -252 -198 -155 -212 -243 -193 -181 -166 -27 141 188 179 219 224 160 168 248 227 113 58 26 -53 -75 24 81 14 -44 -73 -162 -254 -218 -154 -191 -237 -199 -177 -181 -72 107 183 179 217 238 178 161 233 234 128 58 37 -35 -76 11 86 28 -44 -72 -147 -248 -229 -151 -172 -227 -208 -179 -190 -106 77 179 181 215 247 191 153 218 238 137 62 44 -16 -70 -2 82 40 -45 -73 -136 -238 -231 -150 -158 -225 -215 -187 -200 -129 57 182 190 217 250 196 147 204 237 149 70 56 -1 -65 -12 74 40 -47 -72 -124 -225 -230 -151 -152 -223 -225 -193 -203 -137 49 183 197 214 249 197 138 190 237 160 78 62 8 -65 -23 65 37 -46 -70 -114 -214 -230 -151 -154 -231 -236 -197 -202 -137 51 190 197 210 242 192 134 189 242 170 85 65 8 -71 -33 60 34 -42 -63 -108 -211 -229 -157 -164 -237 -238 -196 -197 -128 56 192 194 204 235 186 136 195 248 173 88 63 -3 -79 -34 59 38 -40 -56 -108 -213 -232 -160 -171 -243 -232 -190 -187 -116 71 190 188 200 230 182 142 209 253 167 80 54 -14 -86 -26 69 38 -34 -55 -115 -226 -235 -163 -177 -242 -221 -180 -182 -103 82 186 180 202 232 182 150 225 249 149 69 43 -30 -84 -8 79 34 -38 -60 -137 -244 -230 -157 -183 -237 -207 -175 -182 -86 99 183 177 212 238 179 164 236 235 126 59 32 -41 -74 20 85 20 -47 -74 -161 -255 -217 -147 -187 -232 -195 -181 -184 -59 121 185 183 231 238 167 168 241 209 99 54 27 -50 -58 47 79 -2 -61 -92 -192 -255 -189 -137 -200 -229 -192 -194 -173 -18 150 190 196 245 225 153 178 239 180 82 57 19 -58 -35 64 57 -34 -70 -109 -212 -241 -160 -145 -217 -226 -193 -204 -148 38 180 195 213 250 197 140 195 236 154 73 60 2 -68 -12 71 27 -54 -74 -131 -228 -216 -138 -168 -239 -223 -196 -201 -95 103 198 196 226 237 165 144 220 226 125 73 52 -32 -70 17 67 -7 -61 -76 -160 -238 -189 -142 -205 -248 -208 -195 -173 -20 159 202 193 232 210 140 167 246 203 101 68 24 -68 -53 47 50 -31 -58 -90 -199 -236 -167 -163 -237 -239 -191 -190 -128 62 189 188 200 231 181 141 211 251 160 79 53 -23 -84 -12 68 23 -42 -60 -134 -237 -219 -156 -194 -246 -209 -180 -174 -51 130 190 179 217 222 158 168 249 221 110 60 20 -67 -66 42 71 -7 -50 -87 -198 -255 -185 -159 -223 -228 -182 -181 -139 32 170 178 194 236 200 153 212 253 160 67 43 -21 -79 -7 82 37 -39 -67 -145 -248 -227 -152 -180 -232 -201 -181 -185 -71 115 183 180 226 237 166 172 244 207 96 49 21 -59 -50 57 73 -17 -62 -102 -211 -252 -173 -147 -212 -222 -185 -196 -145 33 174 185 211 252 200 150 212 235 139 65 47 -15 -65 12 82 17 -59 -81 -161 -247 -203 -136 -184 -233 -204 -195 -187 -47 140 196 198 243 226 150 170 239 185 88 64 21 -59 -34 64 46 -42 -74 -116 -218 -229 -147 -157 -231 -226 -198 -203 -109 89 197 195 224 240 166 144 219 221 121 72 47 -38 -63 29 64 -17 -65 -86 -178 -236 -174 -144 -220 -243 -203 -199 -150 34 184 197 206 237 187 133 198 245 161 83 60 -13 -79 -11 64 15 -52 -64 -141 -234 -205 -148 -201 -250 -211 -190 -171 -22 156 199 190 227 206 140 180 252 196 95 63 7 -79 -42 60 42 -33 -56 -111 -223 -231 -159 -182 -246 -216 -182 -181 -69 118 192 182 214 223 155 165 249 223 109 61 21 -68 -63 49 66 -13 -50 -94 -211 -245 -173 -166 -235 -222 -177 -182 -109 77 182 176 203 236 177 158 238 234 121 57 28 -54 -70 38 80 1 -52 -87 -196 -257 -186 -152 -215 -222 -180 -186 -139 39 170 177 201 243 195 154 223 239 134 57 35 -35 -69 26 86 9 -55 -84 -182 -257 -190 -141 -202 -228 -187 -192 -161 8 163 185 205 249 206 151 205 239 142 62 46 -17 -67 13 83 14 -59 -82 -170 -252 -196 -135 -193 -232 -195 -196 -175 -10 161 194 208 249 210 145 192 236 152 69 55 -6 -67 3 76 13 -61 -79 -158 -242 -195 -133 -191 -240 -206 -199 -180 -14 163 200 206 245 207 138 185 240 162 80 65 -2 -72 -8 70 14 -60 -75 -145 -236 -195 -137 -196 -247 -210 -197 -174 -10 168 202 199 238 198 135 187 245 170 85 65 -5 -77 -14 65 13 -53 -68 -143 -237 -198 -145 -205 -251 -207 -192 -163 2 171 196 195 231 195 136 198 252 170 82 56 -17 -84 -11 71 18 -47 -62 -151 -241 -201 -152 -212 -246 -198 -185 -155 17 173 189 190 231 192 143 211 258 162 74 46 -30 -86 2 76 14 -43 -69 -166 -252 -197 -154 -216 -236 -185 -183 -145 30 172 180 195 235 188 152 225 248 140 62 35 -46 -76 23 81 7 -48 -81 -188 -258 -188 -155 -217 -224 -180 -185 -134 52 175 177 206 241 185 158 234 231 116 56 27 -53 -59 50 79 -11 -61 -101 -215 -253 -168 -152 -221 -216 -182 -193 -115 80 181 183 225 243 172 166 238 205 93 52 23 -56 -38 66 60 -34 -70 -123 -232 -233 -147 -158 -229 -210 -190 -196 -77 118 192 195 239 232 155 173 240 180 80 57 11 -63 -16 76 31 -53 -78 -145 -240 -205 -134 -184 -237 -207 -199 -183 -21 160 200 206 247 204 138 190 236 154 76 60 -12 -67 6 69 -1 -63 -81 -170 -238 -176 -140 -215 -241 -200 -201 -145 48 191 196 214 240 172 138 217 230 126 73 47 -46 -65 33 58 -27 -62 -94 -200 -232 -158 -164 -240 -230 -194 -190 -83 116 201 190 221 220 147 163 247 208 101 68 13 -76 -41 59 36 -42 -58 -122 -230 -215 -148 -198 -250 -206 -185 -164 -8 164 191 189 229 195 142 204 255 162 76 48 -32 -85 6 75 10 -46 -71 -176 -250 -188 -158 -226 -234 -184 -183 -120 68 183 179 205 231 171 160 244 228 112 55 17 -71 -56 58 62 -22 -55 -114 -232 -240 -161 -180 -237 -203 -177 -178 -51 133 183 182 233 218 155 198 253 168 66 44 -19 -77 5 86 24 -49 -81 -176 -257 -195 -144 -205 -225 -184 -190 -144 38 172 181 212 246 184 158 231 221 105 54 25 -55 -45 62 66 -27 -70 -122 -232 -237 -148 -165 -228 -207 -188 -192 -63 131 191 197 243 222 150 186 238 159 69 53 -8 -67 11 79 5 -62 -88 -179 -248 -177 -136 -210 -232 -195 -204 -142 58 189 195 225 244 171 148 225 207 103 67 34 -54 -42 58 43 -47 -71 -124 -226 -213 -138 -178 -245 -214 -198 -184 -23 162 202 204 243 199 133 195 239 152 77 58 -24 -74 17 62 -15 -61 -84 -184 -236 -163 -157 -234 -235 -193 -194 -92 110 201 190 223 219 147 164 248 200 97 66 6 -78 -30 66 24 -47 -64 -142 -236 -200 -150 -213 -247 -198 -188 -140 44 187 187 201 229 172 149 233 238 124 67 30 -65 -65 48 56 -23 -51 -107 -227 -232 -158 -188 -244 -205 -177 -170 -23 156 186 188 231 201 147 212 253 152 67 39 -42 -79 22 78 1 -46 -89 -203 -254 -174 -165 -231 -214 -175 -180 -81 110 183 178 225 225 157 189 254 180 73 45 -17 -79 0 83 24 -49 -78 -180 -256 -193 -148 -213 -223 -182 -190 -127 64 181 182 221 242 174 169 242 198 84 49 8 -68 -19 79 42 -46 -76 -157 -252 -207 -137 -193 -229 -192 -195 -159 23 174 188 215 248 186 153 226 214 102 56 27 -53 -37 67 51 -43 -76 -136 -236 -214 -135 -181 -235 -203 -198 -178 -10 166 193 212 250 191 142 209 226 123 66 45 -40 -52 48 56 -36 -70 -113 -222 -221 -144 -173 -240 -217 -197 -185 -30 159 202 205 245 197 135 199 237 143 75 52 -34 -66 30 59 -28 -66 -99 -206 -228 -150 -170 -245 -225 -194 -186 -44 152 201 196 233 198 134 195 245 158 78 55 -32 -78 17 64 -15 -55 -88 -195 -234 -160 -172 -247 -225 -186 -184 -50 143 197 188 227 202 138 198 254 166 77 49 -34 -83 14 68 -6 -50 -83 -198 -244 -170 -173 -242 -219 -180 -177 -56 135 189 182 225 207 145 203 258 164 72 42 -39 -82 21 76 1 -50 -87 -206 -248 -173 -169 -235 -211 -177 -179 -60 129 182 180 230 213 152 207 252 156 64 37 -41 -74 30 81 0 -55 -95 -215 -252 -166 -166 -229 -206 -177 -182 -59 129 183 187 241 215 152 209 245 142 58 36 -39 -64 42 79 -13 -64 -110 -222 -243 -152 -165 -229 -204 -185 -187 -47 142 187 199 248 210 149 207 234 127 59 37 -38 -54 50 68 -31 -71 -122 -228 -229 -144 -169 -233 -206 -195 -184 -21 161 195 209 250 194 144 210 224 117 63 39 -47 -46 58 48 -44 -73 -129 -233 -209 -133 -187 -241 -205 -201 -167 18 184 197 217 243 172 142 222 215 110 71 31 -60 -37 60 30 -51 -70 -140 -236 -193 -140 -209 -247 -203 -198 -137 65 197 194 218 228 152 154 238 204 102 67 9 -76 -23 63 14 -53 -69 -157 -240 -181 -152 -233 -239 -193 -189 -94 108 199 188 223 213 141 180 254 184 85 56 -22 -83 3 69 -1 -50 -81 -191 -243 -168 -172 -244 -222 -182 -176 -48 142 189 186 227 200 144 211 252 149 68 35 -53 -72 39 66 -19 -53 -109 -228 -234 -157 -191 -241 -197 -180 -160 5 165 180 197 236 184 159 239 228 108 54 11 -74 -40 72 49 -35 -65 -152 -254 -210 -149 -206 -228 -181 -186 -129 64 180 177 221 237 169 177 250 182 72 47 -13 -74 9 85 14 -55 -90 -199 -253 -172 -152 -221 -211 -182 -191 -76 121 188 194 245 218 151 203 237 133 59 40 -38 -55 52 69 -29 -70 -124 -234 -226 -139 -175 -233 -200 -195 -174 6 173 194 217 250 178 151 227 208 94 61 22 -60 -19 73 23 -58 -82 -164 -246 -178 -140 -215 -232 -196 -203 -111 102 200 197 237 224 142 175 240 164 78 60 -18 -69 21 64 -23 -66 -99 -207 -226 -145 -173 -245 -219 -197 -179 -12 173 200 205 237 177 137 220 227 118 72 33 -65 -45 55 32 -47 -64 -139 -236 -192 -147 -220 -244 -194 -192 -110 95 200 187 221 213 141 177 252 181 84 57 -25 -83 12 68 -8 -53 -86 -204 -235 -159 -180 -248 -211 -183 -166 -6 168 188 193 229 179 150 235 234 118 64 14 -77 -43 66 41 -38 -61 -151 -249 -201 -157 -222 -231 -180 -183 -99 97 186 180 220 219 152 195 255 163 66 39 -41 -76 32 77 -7 -54 -109 -230 -239 -158 -184 -233 -194 -179 -163 7 167 177 203 243 183 165 244 208 89 49 1 -76 -12 86 30 -51 -81 -186 -257 -181 -151 -221 -213 -180 -192 -78 119 185 192 244 215 153 210 236 125 56 34 -47 -48 63 59 -39 -72 -143 -245 -210 -137 -193 -229 -192 -199 -145 62 185 192 230 239 159 174 239 170 71 55 -12 -65 24 75 -17 -68 -106 -214 -231 -145 -168 -237 -211 -197 -179 -8 171 199 215 245 176 143 226 206 99 66 21 -65 -18 69 9 -61 -81 -174 -240 -166 -151 -231 -230 -197 -196 -64 144 203 200 241 194 135 204 236 133 72 43 -53 -52 52 37 -45 -64 -134 -235 -192 -145 -219 -245 -197 -195 -107 101 199 190 223 211 138 186 251 165 80 53 -38 -75 26 59 -24 -53 -106 -223 -222 -153 -203 -247 -198 -188 -138 54 189 184 208 225 154 170 255 194 87 54 -22 -84 3 74 1 -50 -88 -207 -241 -165 -185 -246 -204 -179 -161 8 168 180 196 233 174 164 247 215 95 52 -5 -84 -10 81 21 -46 -79 -195 -255 -176 -166 -235 -207 -177 -176 -35 147 181 193 241 194 157 235 224 102 52 8 -73 -22 82 35 -47 -79 -180 -259 -181 -151 -221 -211 -180 -188 -68 130 184 193 245 208 153 219 226 111 52 25 -60 -29 77 42 -51 -77 -168 -254 -185 -142 -213 -221 -185 -199 -92 114 191 196 248 214 146 205 230 122 61 37 -51 -37 68 44 -50 -78 -155 -246 -188 -136 -210 -230 -194 -201 -102 110 200 199 242 214 139 193 233 132 68 44 -42 -49 58 41 -51 -73 -143 -238 -190 -137 -213 -239 -198 -200 -106 112 202 198 235 211 135 190 239 146 74 49 -45 -58 47 42 -44 -65 -133 -234 -191 -143 -219 -244 -197 -195 -100 114 201 193 230 205 134 196 248 148 75 43 -54 -63 46 43 -38 -60 -134 -237 -200 -149 -225 -240 -190 -188 -90 116 196 184 224 201 140 206 252 147 73 34 -62 -62 53 48 -33 -57 -139 -246 -199 -157 -225 -233 -182 -183 -83 119 188 178 228 203 147 217 249 134 60 24 -71 -52 66 50 -35 -62 -156 -254 -198 -157 -224 -221 -176 -183 -71 125 183 186 238 204 151 228 236 115 54 15 -71 -33 79 42 -43 -76 -177 -257 -184 -154 -223 -212 -179 -186 -56 138 184 196 245 198 155 230 220 96 50 10 -67 -13 85 23 -57 -88 -197 -252 -165 -155 -226 -207 -187 -186 -30 158 191 210 249 182 156 234 197 84 53 2 -67 9 81 -2 -65 -101 -211 -236 -145 -166 -233 -206 -198 -172 13 180 196 225 244 163 160 236 178 78 58 -10 -65 26 66 -27 -70 -114 -223 -216 -137 -188 -242 -204 -201 -144 68 200 197 231 224 141 175 241 157 74 54 -34 -64 42 49 -43 -66 -128 -232 -195 -142 -218 -243 -197 -196 -95 121 201 192 232 199 133 203 238 135 72 37 -64 -50 57 28 -48 -64 -156 -241 -176 -158 -239 -229 -188 -182 -36 159 192 196 232 173 144 236 226 108 63 2 -85 -18 71 11 -48 -81 -199 -244 -162 -184 -246 -205 -180 -154 26 179 179 205 226 161 175 257 189 79 45 -34 -82 29 73 -17 -54 -114 -237 -225 -153 -206 -234 -186 -182 -117 87 185 177 225 217 152 210 249 135 59 26 -63 -46 71 51 -39 -70 -166 -259 -191 -151 -222 -212 -180 -186 -54 139 183 195 245 195 159 237 213 90 51 -1 -73 2 87 8 -59 -98 -217 -243 -152 -170 -231 -194 -191 -164 25 177 185 225 241 162 178 242 157 65 46 -30 -56 51 64 -35 -71 -142 -243 -198 -134 -204 -229 -193 -203 -101 113 196 199 247 205 141 210 224 110 64 29 -59 -20 74 14 -65 -89 -189 -238 -152 -158 -238 -217 -197 -181 2 182 198 218 239 158 157 236 180 83 62 -16 -71 27 59 -33 -65 -118 -224 -202 -140 -208 -246 -199 -198 -106 112 204 194 235 202 134 203 239 133 72 33 -67 -40 62 18 -53 -71 -171 -239 -166 -168 -247 -220 -191 -169 7 181 189 206 229 157 160 249 193 87 56 -29 -83 23 63 -23 -54 -113 -231 -216 -152 -218 -241 -187 -185 -94 112 191 181 226 196 145 224 242 125 60 16 -81 -33 74 27 -45 -73 -191 -251 -169 -176 -241 -202 -179 -157 18 174 177 207 230 164 182 256 174 68 41 -43 -68 49 69 -24 -60 -140 -252 -209 -151 -214 -221 -177 -187 -76 125 182 189 243 198 156 233 217 91 51 -2 -74 3 87 8 -58 -105 -225 -240 -149 -177 -232 -192 -192 -149 53 182 187 233 230 153 196 238 133 57 36 -50 -38 72 40 -51 -81 -177 -252 -170 -147 -225 -213 -191 -188 -25 164 192 217 248 170 160 235 177 75 55 -16 -61 38 63 -35 -73 -133 -237 -199 -134 -206 -236 -196 -201 -94 127 201 203 246 192 137 217 217 103 68 19 -69 -5 70 -8 -66 -94 -207 -222 -143 -186 -245 -206 -198 -140 74 201 195 230 213 136 191 240 139 74 40 -59 -45 59 24 -54 -72 -172 -238 -163 -169 -247 -220 -192 -166 18 187 191 212 226 148 169 250 177 83 53 -44 -74 41 51 -36 -59 -138 -242 -193 -157 -235 -228 -183 -179 -34 160 188 193 230 169 157 249 208 89 53 -24 -83 18 70 -13 -51 -114 -237 -217 -154 -216 -231 -181 -183 -82 122 185 184 233 192 154 237 228 102 53 -4 -82 0 83 6 -51 -99 -224 -238 -155 -192 -233 -182 -184 -123 82 183 179 233 217 152 219 238 114 52 12 -73 -16 85 24 -54 -91 -211 -248 -157 -173 -229 -191 -189 -153 47 180 184 231 231 154 198 238 128 56 29 -58 -29 78 30 -57 -86 -192 -248 -158 -156 -230 -202 -194 -173 19 180 190 230 239 156 182 239 143 62 45 -44 -42 67 37 -55 -82 -174 -246 -162 -150 -234 -216 -196 -182 1 179 196 224 238 155 165 239 159 73 53 -35 -54 51 39 -51 -75 -157 -240 -169 -151 -234 -226 -197 -183 -6 179 199 218 233 151 159 242 175 83 56 -33 -66 41 44 -46 -66 -143 -238 -177 -154 -237 -229 -189 -181 -13 175 196 207 230 154 162 252 184 84 55 -39 -73 38 50 -36 -58 -140 -243 -188 -159 -239 -225 -185 -174 -16 170 187 200 230 158 166 253 187 79 46 -45 -75 41 59 -32 -57 -143 -248 -193 -161 -234 -218 -179 -173 -17 164 179 199 233 167 175 257 181 73 41 -48 -71 53 61 -27 -61 -156 -254 -192 -160 -230 -208 -176 -173 -14 161 179 206 239 167 180 255 166 62 36 -50 -60 62 57 -36 -72 -167 -258 -182 -153 -226 -205 -181 -176 -7 166 183 217 241 164 183 244 151 58 38 -47 -46 70 46 -50 -81 -181 -252 -166 -154 -229 -203 -192 -175 13 176 189 228 238 155 183 237 136 62 38 -49 -33 73 27 -61 -86 -191 -242 -151 -163 -236 -206 -198 -163 45 191 195 236 223 144 190 233 126 66 36 -58 -24 71 5 -64 -91 -200 -228 -142 -180 -244 -205 -202 -136 86 202 197 237 204 134 205 228 117 69 22 -71 -13 66 -10 -62 -97 -211 -217 -144 -203 -249 -199 -196 -96 124 201 195 234 184 139 230 219 105 65 -5 -80 9 63 -22 -55 -111 -227 -204 -151 -226 -237 -189 -184 -53 154 192 197 231 165 157 248 199 87 52 -37 -78 36 59 -30 -57 -141 -247 -191 -162 -239 -219 -178 -168 -2 172 181 204 227 158 186 259 163 66 33 -63 -55 67 44 -39 -70 -185 -254 -171 -174 -236 -196 -182 -149 48 179 175 225 219 153 212 243 119 54 11 -74 -15 84 17 -54 -98 -224 -239 -150 -191 -231 -182 -190 -114 99 184 189 244 201 157 233 211 85 50 -9 -72 30 78 -19 -67 -136 -247 -204 -139 -210 -220 -185 -193 -55 149 188 212 248 174 165 242 165 66 47 -34 -51 64 49 -51 -82 -174 -248 -162 -152 -230 -210 -197 -172 27 187 195 234 229 145 188 235 125 67 32 -58 -19 73 2 -68 -97 -208 -224 -139 -188 -243 -202 -202 -115 113 203 201 243 188 138 221 210 97 65 -4 -73 21 60 -33 -64 -126 -232 -189 -146 -230 -234 -192 -187 -20 176 196 212 230 147 165 249 171 79 48 -51 -60 57 30 -50 -70 -176 -237 -160 -180 -251 -206 -188 -134 80 198 186 226 200 139 218 238 120 64 5 -86 -9 71 -5 -52 -101 -228 -216 -152 -222 -235 -181 -181 -51 150 185 192 232 168 166 254 186 75 42 -50 -71 55 54 -35 -66 -170 -254 -179 -171 -240 -197 -180 -152 46 181 177 223 219 153 217 242 116 53 6 -79 -7 85 6 -53 -108 -236 -226 -149 -205 -224 -179 -188 -75 132 183 198 246 183 170 248 179 66 41 -40 -58 64 55 -43 -78 -179 -256 -168 -156 -228 -200 -190 -163 39 180 185 237 226 151 207 228 107 56 13 -66 6 82 -10 -67 -120 -235 -210 -136 -202 -227 -192 -200 -68 145 196 214 249 170 157 237 164 71 51 -35 -50 62 34 -59 -81 -183 -239 -150 -165 -240 -209 -204 -146 73 199 197 241 205 136 210 221 104 67 8 -72 10 63 -31 -68 -122 -233 -190 -142 -227 -233 -195 -184 -16 180 195 216 228 147 172 247 156 75 42 -61 -42 61 13 -54 -82 -194 -227 -149 -198 -249 -196 -191 -96 125 199 190 233 175 149 241 209 93 56 -31 -80 35 54 -34 -59 -149 -247 -179 -169 -245 -210 -183 -151 47 188 181 220 210 142 217 245 119 61 3 -88 -5 76 -2 -52 -109 -237 -218 -155 -221 -225 -177 -181 -34 158 180 202 233 163 184 257 158 61 27 -68 -40 79 32 -49 -84 -213 -245 -158 -188 -230 -181 -187 -105 109 183 188 242 190 162 246 191 72 42 -35 -63 59 61 -40 -75 -176 -254 -169 -157 -231 -196 -188 -157 48 184 188 241 218 151 218 218 92 52 0 -68 27 76 -26 -73 -140 -248 -191 -139 -220 -217 -192 -187 -9 176 192 229 235 151 188 233 125 62 30 -61 -10 77 -6 -70 -109 -227 -209 -135 -205 -235 -196 -199 -59 159 198 216 242 158 161 238 158 73 50 -47 -41 66 12 -62 -87 -198 -225 -141 -191 -246 -202 -199 -98 129 204 202 238 173 147 239 189 87 59 -34 -66 46 35 -49 -70 -171 -238 -159 -179 -252 -206 -193 -124 98 200 192 230 185 141 234 217 98 61 -23 -82 30 54 -33 -59 -149 -244 -177 -170 -245 -210 -185 -145 62 190 181 221 202 143 227 234 107 58 -13 -85 17 70 -20 -55 -132 -250 -195 -163 -238 -210 -178 -160 27 179 177 218 216 152 218 244 113 53 -3 -84 6 80 -7 -57 -124 -249 -209 -152 -224 -212 -177 -174 -5 170 179 217 232 158 205 244 119 52 10 -76 0 87 0 -60 -121 -246 -213 -143 -211 -215 -181 -187 -30 160 185 220 241 159 194 241 124 53 21 -64 -5 85 -1 -66 -116 -237 -213 -136 -206 -226 -188 -196 -43 160 193 221 246 159 181 237 134 62 35 -59 -14 77 -3 -67 -110 -229 -211 -132 -205 -232 -195 -197 -47 164 199 222 241 151 173 238 139 68 39 -58 -22 71 -5 -66 -102 -218 -210 -136 -211 -242 -196 -193 -44 169 199 217 234 148 170 244 148 75 38 -64 -28 66 -4 -60 -96 -217 -211 -144 -217 -239 -193 -189 -32 173 194 210 226 145 179 248 151 71 32 -74 -30 68 -1 -53 -95 -220 -215 -151 -225 -235 -186 -178 -19 173 186 204 222 148 193 255 143 67 18 -81 -21 74 2 -50 -103 -235 -216 -152 -226 -224 -178 -172 -9 170 179 209 225 150 205 251 129 57 7 -83 -6 80 0 -54 -121 -246 -212 -156 -224 -212 -177 -170 4 172 176 220 226 155 214 238 109 50 0 -77 17 83 -13 -65 -140 -255 -197 -150 -223 -204 -183 -168 24 177 182 233 223 152 219 221 92 49 -9 -70 38 74 -32 -73 -161 -253 -173 -151 -228 -203 -193 -159 55 186 193 246 209 148 225 200 80 56 -17 -60 52 53 -50 -79 -178 -245 -152 -162 -237 -203 -202 -133 98 199 203 248 186 146 232 184 79 57 -31 -51 59 29 -61 -85 -192 -230 -140 -186 -244 -199 -201 -89 140 201 209 240 160 158 241 165 78 49 -55 -39 65 6 -61 -91 -210 -214 -141 -214 -241 -194 -189 -36 174 196 211 225 141 181 246 143 74 25 -77 -17 67 -14 -56 -109 -231 -199 -152 -238 -227 -187 -168 25 190 182 218 210 140 217 239 114 61 -8 -86 18 64 -26 -55 -144 -250 -182 -173 -245 -202 -181 -136 79 189 179 230 190 154 244 209 84 45 -44 -71 57 51 -38 -70 -192 -252 -161 -189 -236 -180 -185 -91 123 182 192 239 175 174 253 161 60 26 -66 -33 85 22 -55 -101 -232 -227 -146 -207 -220 -179 -184 -34 161 181 219 236 155 202 237 113 52 6 -70 18 79 -20 -68 -147 -253 -187 -146 -225 -206 -190 -165 43 185 191 243 211 149 226 200 78 53 -20 -57 57 47 -54 -83 -189 -242 -148 -171 -238 -196 -202 -109 122 197 209 250 170 159 237 156 69 44 -52 -27 74 -2 -66 -105 -223 -206 -134 -214 -234 -198 -191 -14 181 195 227 225 140 194 230 117 68 12 -73 13 58 -36 -67 -142 -237 -168 -161 -246 -214 -198 -139 88 203 194 236 179 143 236 197 88 56 -44 -63 53 27 -51 -76 -195 -230 -150 -207 -246 -191 -185 -49 164 192 205 224 146 186 252 144 68 18 -82 -16 71 -11 -55 -117 -239 -197 -162 -240 -214 -182 -150 56 188 178 223 197 149 238 217 88 50 -40 -74 53 53 -38 -69 -191 -248 -162 -192 -238 -182 -183 -76 137 181 196 237 166 189 255 146 57 17 -75 -10 88 3 -58 -125 -247 -204 -148 -224 -207 -182 -164 29 179 181 234 216 154 232 211 79 46 -29 -61 59 54 -46 -82 -198 -249 -152 -179 -230 -187 -196 -91 132 187 208 248 168 178 239 133 58 25 -65 0 83 -13 -71 -132 -245 -189 -140 -222 -212 -194 -173 38 189 194 244 208 142 223 196 81 58 -23 -56 58 33 -61 -86 -198 -227 -139 -190 -240 -198 -200 -65 158 198 218 238 147 178 238 130 69 24 -68 3 64 -30 -66 -132 -236 -173 -154 -242 -218 -198 -145 84 202 195 237 179 143 238 191 85 55 -47 -56 58 14 -56 -83 -209 -217 -147 -220 -241 -189 -181 -9 182 189 217 213 137 208 240 117 64 -9 -85 22 58 -33 -57 -159 -247 -168 -185 -248 -194 -186 -95 127 190 189 232 163 174 258 161 66 23 -77 -24 77 4 -51 -116 -243 -206 -157 -235 -207 -178 -154 47 183 178 229 202 156 243 206 77 40 -46 -60 69 45 -45 -84 -215 -240 -150 -201 -224 -177 -184 -38 159 178 217 231 157 212 235 104 49 -8 -75 36 71 -32 -72 -176 -257 -163 -167 -230 -191 -194 -112 115 188 200 251 173 175 242 140 55 27 -63 -3 82 -12 -70 -135 -248 -188 -143 -225 -210 -194 -163 56 191 196 249 196 149 230 180 71 52 -37 -38 72 15 -67 -101 -222 -212 -134 -208 -230 -197 -191 -3 187 194 234 216 136 209 214 98 64 -12 -64 45 39 -56 -76 -185 -231 -143 -192 -243 -198 -197 -58 165 197 217 229 140 187 240 126 71 11 -78 10 57 -36 -64 -148 -238 -163 -176 -250 -205 -193 -100 130 197 198 229 155 169 251 157 73 27 -78 -21 70 -11 -54 -122 -241 -190 -165 -246 -210 -185 -133 88 195 184 230 177 158 255 186 75 36 -67 -42 73 13 -49 -102 -234 -214 -156 -233 -214 -180 -156 40 183 178 228 198 153 246 204 76 40 -51 -56 73 35 -47 -89 -225 -235 -151 -214 -220 -177 -177 -3 173 177 225 220 154 229 217 83 45 -29 -62 64 51 -47 -85 -210 -242 -148 -194 -225 -182 -191 -41 158 183 224 233 154 210 224 94 50 -9 -65 51 59 -46 -83 -193 -244 -145 -181 -230 -190 -200 -70 150 190 221 240 151 193 228 106 59 5 -68 34 60 -47 -80 -175 -243 -148 -172 -239 -198 -205 -88 145 200 217 239 148 179 236 122 66 18 -68 18 59 -41 -73 -156 -239 -155 -171 -246 -204 -202 -96 139 200 210 235 149 171 242 137 73 21 -74 4 60 -34 -66 -142 -239 -165 -173 -250 -206 -194 -100 136 198 199 230 151 172 251 148 73 19 -82 -5 65 -25 -57 -141 -242 -174 -174 -251 -201 -188 -101 127 194 193 230 157 176 256 150 68 15 -84 -6 73 -18 -54 -142 -250 -181 -174 -243 -194 -183 -105 122 184 192 233 165 184 257 145 57 8 -83 1 79 -14 -59 -150 -256 -181 -171 -237 -191 -182 -106 115 181 195 241 168 188 250 134 52 8 -78 12 80 -18 -66 -160 -257 -168 -165 -233 -187 -191 -107 119 183 205 246 168 189 243 122 52 11 -69 25 76 -33 -72 -170 -254 -160 -166 -230 -191 -200 -100 132 191 215 245 160 188 233 115 59 10 -66 30 65 -46 -80 -175 -241 -147 -171 -237 -196 -202 -77 151 196 222 237 145 189 229 108 63 4 -67 36 50 -51 -79 -183 -234 -142 -190 -242 -198 -198 -47 172 197 222 222 137 202 227 106 67 -10 -70 41 35 -54 -76 -190 -225 -144 -209 -242 -194 -183 -8 188 193 224 206 135 221 221 98 60 -34 -68 50 28 -51 -79 -209 -219 -149 -225 -233 -186 -168 33 192 184 223 194 145 240 207 84 46 -58 -55 68 17 -49 -95 -230 -211 -156 -238 -214 -180 -146 66 187 180 231 183 161 257 180 70 28 -74 -27 81 4 -52 -126 -250 -195 -164 -236 -195 -183 -123 99 183 190 239 175 182 255 142 56 12 -78 10 82 -19 -65 -159 -257 -172 -170 -231 -185 -192 -91 131 183 206 241 160 200 239 106 51 -6 -70 44 64 -43 -81 -196 -244 -147 -187 -227 -184 -196 -43 163 187 231 229 148 215 209 83 52 -23 -52 69 31 -64 -101 -223 -217 -134 -210 -222 -193 -183 24 191 197 245 199 143 229 179 72 51 -48 -29 73 -7 -70 -117 -235 -184 -143 -235 -215 -201 -141 98 203 204 243 165 159 241 149 72 30 -71 0 65 -33 -68 -151 -240 -159 -176 -249 -202 -196 -72 156 197 211 223 139 196 239 118 68 -8 -79 33 41 -47 -68 -188 -228 -148 -214 -242 -189 -177 4 188 187 222 197 140 236 210 88 52 -52 -57 65 17 -50 -97 -233 -209 -160 -239 -212 -181 -139 82 190 182 233 172 169 257 161 65 17 -82 -6 78 -15 -56 -146 -254 -176 -179 -240 -183 -184 -78 140 182 202 230 155 210 240 102 48 -23 -76 52 57 -42 -81 -211 -242 -149 -205 -219 -179 -179 4 175 181 235 212 158 239 186 63 39 -55 -32 85 9 -63 -125 -251 -194 -147 -226 -200 -193 -139 94 188 202 249 171 178 241 127 56 14 -67 27 70 -42 -78 -181 -243 -145 -178 -233 -193 -200 -50 168 194 234 226 142 214 207 83 57 -25 -47 67 15 -65 -104 -225 -201 -137 -225 -221 -198 -161 68 202 201 244 173 152 240 154 72 37 -68 -2 64 -33 -67 -150 -237 -157 -176 -250 -201 -197 -65 166 199 217 220 135 204 230 106 64 -21 -70 47 28 -54 -82 -208 -215 -147 -232 -230 -188 -157 61 198 188 230 172 153 251 175 74 31 -78 -18 69 -16 -55 -137 -245 -172 -182 -245 -192 -185 -67 154 186 205 218 147 215 238 104 53 -32 -75 55 44 -43 -82 -219 -227 -153 -225 -214 -178 -157 52 184 181 235 186 168 254 164 58 19 -78 -4 85 -13 -60 -156 -257 -173 -176 -232 -182 -187 -69 148 180 215 232 155 220 224 84 45 -35 -57 72 37 -54 -102 -237 -217 -143 -216 -207 -188 -159 61 185 191 249 183 169 243 139 56 20 -67 20 75 -36 -76 -177 -246 -148 -177 -232 -192 -199 -45 167 191 234 223 143 219 196 76 54 -35 -38 73 4 -70 -119 -236 -183 -144 -232 -212 -199 -134 109 201 210 242 153 177 235 120 67 9 -68 32 46 -53 -78 -191 -224 -139 -209 -237 -196 -185 22 196 196 236 187 140 238 180 79 46 -65 -25 64 -22 -60 -135 -239 -166 -177 -252 -199 -193 -69 161 195 210 217 139 211 233 105 61 -34 -70 55 24 -50 -89 -222 -208 -156 -241 -215 -184 -135 94 193 186 230 162 176 256 143 63 0 -85 21 63 -33 -66 -185 -244 -157 -210 -230 -178 -172 9 181 177 227 199 156 252 185 65 29 -74 -21 83 -2 -58 -144 -256 -179 -175 -235 -182 -187 -75 146 180 213 227 155 222 221 84 44 -41 -53 77 28 -56 -111 -245 -207 -147 -226 -200 -188 -139 91 186 202 248 168 186 239 112 54 -2 -67 51 55 -51 -89 -212 -230 -137 -204 -220 -190 -180 31 188 197 249 190 156 238 151 61 31 -63 10 72 -38 -75 -170 -243 -144 -181 -236 -195 -198 -31 179 196 238 211 138 223 187 79 54 -48 -28 73 -15 -69 -130 -238 -165 -163 -245 -206 -201 -84 155 198 218 225 136 201 222 100 64 -29 -61 57 10 -60 -99 -227 -193 -152 -243 -217 -194 -124 121 200 199 231 147 187 245 124 67 -9 -80 39 38 -47 -75 -205 -220 -150 -232 -224 -186 -148 75 193 188 228 165 172 255 148 65 6 -86 19 62 -32 -63 -187 -242 -156 -214 -231 -178 -168 28 185 177 229 188 162 256 170 63 18 -80 -1 79 -17 -62 -169 -254 -162 -192 -232 -177 -181 -19 171 179 227 210 156 247 187 65 30 -67 -16 87 -7 -64 -153 -258 -170 -172 -229 -183 -193 -60 155 182 229 226 151 230 197 70 42 -51 -28 85 1 -66 -139 -254 -175 -156 -231 -193 -198 -90 143 189 225 234 148 213 209 79 54 -33 -41 76 7 -68 -122 -241 -182 -147 -234 -203 -201 -112 133 199 219 238 145 199 218 94 62 -20 -53 64 12 -65 -107 -230 -189 -143 -237 -213 -202 -121 126 202 212 236 143 190 231 109 68 -14 -66 50 21 -59 -93 -219 -197 -147 -241 -220 -195 -126 118 201 202 229 142 187 242 119 68 -14 -78 46 29 -52 -80 -218 -208 -153 -240 -217 -187 -129 109 195 192 229 149 190 251 124 60 -19 -81 45 39 -43 -80 -221 -218 -156 -237 -213 -182 -132 97 188 190 233 158 194 251 120 56 -21 -78 51 48 -41 -85 -227 -224 -153 -230 -205 -180 -137 92 183 191 240 166 196 245 114 49 -21 -70 60 51 -48 -93 -231 -221 -147 -221 -202 -183 -143 87 184 197 245 165 194 238 104 51 -15 -65 62 42 -55 -102 -234 -213 -140 -221 -204 -193 -142 95 190 206 249 161 190 228 100 53 -12 -58 64 29 -63 -107 -234 -200 -139 -227 -209 -200 -134 112 199 216 243 150 190 225 98 62 -14 -55 65 14 -67 -107 -232 -187 -145 -238 -212 -202 -116 134 199 216 231 139 199 223 98 62 -26 -55 61 4 -64 -108 -232 -181 -160 -248 -206 -197 -86 155 196 215 219 136 212 221 96 58 -44 -51 64 -3 -57 -117 -238 -175 -175 -250 -197 -191 -54 170 188 216 208 141 234 210 85 45 -67 -38 72 -8 -51 -135 -248 -171 -188 -246 -185 -181 -25 176 180 220 203 149 247 191 71 29 -77 -13 79 -17 -59 -164 -254 -162 -197 -230 -177 -175 6 176 175 232 193 167 257 160 57 11 -81 18 76 -31 -73 -195 -246 -150 -205 -217 -178 -169 40 181 186 243 183 177 248 127 50 -1 -72 48 56 -49 -93 -222 -225 -141 -215 -209 -189 -154 81 188 203 247 164 189 232 101 54 -13 -57 67 30 -64 -111 -237 -196 -141 -229 -202 -200 -119 127 195 220 236 146 204 212 83 57 -32 -39 72 -5 -69 -128 -241 -164 -161 -244 -200 -201 -61 170 200 232 212 136 226 187 78 48 -59 -19 65 -30 -68 -153 -237 -149 -193 -246 -196 -186 9 197 195 234 179 147 245 161 74 25 -77 12 53 -45 -69 -190 -224 -146 -225 -231 -189 -153 78 199 192 231 156 177 250 129 64 -13 -81 46 34 -48 -85 -224 -207 -160 -244 -204 -186 -104 133 187 201 224 145 221 232 91 47 -55 -52 76 10 -50 -126 -251 -181 -180 -240 -184 -181 -42 166 177 221 207 157 248 184 64 22 -77 -2 80 -21 -65 -179 -251 -155 -201 -221 -179 -174 31 181 185 242 185 178 249 126 50 -4 -71 52 55 -49 -95 -228 -217 -145 -221 -202 -189 -135 104 185 208 243 157 206 219 85 50 -33 -41 80 7 -66 -133 -249 -170 -156 -232 -192 -201 -60 167 191 238 213 145 229 173 67 41 -62 3 70 -40 -78 -178 -237 -138 -199 -231 -196 -181 42 200 200 246 165 163 238 128 67 5 -68 48 30 -61 -93 -220 -196 -143 -242 -214 -201 -112 140 200 216 224 135 209 217 93 60 -48 -44 65 -15 -62 -133 -236 -160 -187 -247 -194 -185 -7 189 189 228 182 149 249 170 72 20 -82 12 56 -41 -66 -194 -226 -153 -232 -221 -184 -138 98 193 192 228 152 201 245 110 53 -40 -66 66 19 -49 -113 -247 -187 -174 -243 -184 -183 -50 164 178 219 205 154 251 185 66 21 -80 2 78 -24 -65 -189 -248 -154 -210 -217 -179 -161 57 184 188 241 171 193 245 107 50 -24 -62 71 33 -57 -112 -248 -194 -156 -228 -187 -193 -84 148 183 227 225 152 233 181 63 34 -63 3 79 -31 -78 -185 -243 -142 -196 -222 -190 -178 42 191 199 250 171 175 236 109 58 -8 -58 64 23 -66 -110 -237 -185 -147 -236 -204 -203 -85 159 195 232 219 137 225 184 76 46 -58 -7 66 -40 -74 -173 -231 -140 -208 -235 -197 -171 62 204 202 240 155 173 240 118 68 -14 -65 53 14 -60 -104 -230 -181 -165 -251 -202 -195 -56 174 191 222 199 138 239 188 78 35 -77 -4 60 -34 -64 -182 -231 -149 -225 -230 -183 -146 89 194 191 229 149 197 246 109 56 -41 -66 66 14 -50 -119 -249 -183 -181 -243 -185 -182 -24 173 177 224 194 160 256 166 60 8 -84 27 66 -37 -76 -217 -231 -151 -227 -203 -181 -127 110 181 202 236 157 224 218 78 39 -57 -32 88 -3 -64 -159 -257 -160 -185 -225 -179 -183 12 180 187 247 182 175 243 120 51 -8 -63 63 38 -59 -110 -242 -195 -146 -228 -194 -198 -88 151 190 232 222 147 229 172 64 36 -61 11 70 -43 -82 -196 -228 -133 -210 -220 -197 -160 86 198 208 243 151 192 219 92 60 -30 -43 70 -10 -70 -137 -242 -153 -176 -244 -196 -194
0.00000 0.04991 0.09963 0.14917 0.19852 0.24770 0.29670 0.34552 0.39417 0.44265 0.49096 0.53910 0.58708 0.63488 0.68253 0.73002 0.77734 0.82451 0.87152 0.91837 0.96507 1.01162 1.05802 1.10427 1.15037 1.19633 1.24214 1.28781 1.33333 1.37872 1.42396 1.46907 1.51404 1.55887 1.60357 1.64814 1.69257 1.73687 1.78105 1.82509 1.86901 1.91280 1.95646 2.00000 2.04342 2.08671 2.12988 2.17294 2.21587 2.25869 2.30139 2.34397 2.38643 2.42879 2.47103 2.51315 2.55517 2.59707 2.63886 2.68055 2.72213 2.76360 2.80496 2.84621 2.88737 2.92841 2.96936 3.01020 3.05094 3.09158 3.13212 3.17256 3.21290 3.25314 3.29329 3.33333 3.37329 3.41314 3.45290 3.49257 3.53215 3.57163 3.61102 3.65032 3.68953 3.72865 3.76767 3.80661 3.84546 3.88423 3.92291 3.96150 4.00000 4.03842 4.07675 4.11500 4.15317 4.19125 4.22925 4.26717 4.30501 4.34276 4.38044 4.41804 4.45555 4.49299 4.53035 4.56763 4.60483 4.64196 4.67901 4.71598 4.75288 4.78970 4.82645 4.86313 4.89973 4.93625 4.97271 5.00909 5.04540 5.08164 5.11780 5.15390 5.18993 5.22588 5.26177 5.29758 5.33333 5.36901 5.40463 5.44017 5.47565 5.51106 5.54640 5.58168 5.61689 5.65204 5.68712 5.72214 5.75709 5.79198 5.82681 5.86157 5.89627 5.93091 5.96549 6.00000 6.03445 6.06884 6.10317 6.13744 6.17165 6.20580 6.23989 6.27392 6.30789 6.34181 6.37566 6.40946 6.44320 6.47688 6.51050 6.54407 6.57758 6.61103 6.64443 6.67777 6.71106 6.74429 6.77747 6.81059 6.84366 6.87668 6.90964 6.94254 6.97539 7.00820 7.04094 7.07364 7.10628 7.13887 7.17141 7.20390 7.23633 7.26872 7.30105 7.33333 7.36557 7.39775 7.42988 7.46197 7.49400 7.52598 7.55792 7.58981 7.62164 7.65343 7.68518 7.71687 7.74852 7.78012 7.81167 7.84317 7.87463 7.90604 7.93741 7.96873 8.00000 8.03123 8.06241 8.09354 8.12464 8.15568 8.18668 8.21764 8.24855 8.27942 8.31024 8.34102 8.37176 8.40245 8.43310 8.46371 8.49427 8.52480 8.55527 8.58571 8.61610 8.64646 8.67677 8.70703 8.73726 8.76745 8.79759 8.82769 8.85776 8.88778 8.91776 8.94770 8.97760 9.00746 9.03728 9.06706 9.09681 9.12651 9.15617 9.18579 9.21538 9.24493 9.27443 9.30390 9.33333 9.36273 9.39208 9.42140 9.45068 9.47992 9.50912 9.53829 9.56742 9.59651 9.62557 9.65459 9.68357 9.71251 9.74142 9.77030 9.79914 9.82794 9.85670 9.88543 9.91413 9.94279 9.97141 10.00000 10.02855 10.05707 10.08556 10.11401 10.14242 10.17080 10.19915 10.22746 10.25574 10.28399 10.31220 10.34037 10.36852 10.39663 10.42471 10.45275 10.48076 10.50874 10.53669 10.56460 10.59248 10.62033 10.64814 10.67592 10.70368 10.73139 10.75908 10.78674 10.81436 10.84195 10.86951 10.89704 10.92454 10.95201 10.97944 11.00685 11.03422 11.06157 11.08888 11.11616 11.14341 11.17063 11.19783 11.22499 11.25212 11.27922 11.30629 11.33333 11.36035 11.38733 11.41428 11.44121 11.46810 11.49497 11.52180 11.54861 11.57539 11.60214 11.62886 11.65555 11.68222 11.70885 11.73546 11.76204 11.78859 11.81511 11.84161 11.86808 11.89452 11.92093 11.94731 11.97367 12.00000 12.02630 12.05258 12.07882 12.10505 12.13124 12.15741 12.18355 12.20966 12.23575 12.26181 12.28784 12.31385 12.33983 12.36578 12.39171 12.41761 12.44349 12.46934 12.49516 12.52096 12.54673 12.57248 12.59820 12.62390 12.64957 12.67521 12.70083 12.72643 12.75200 12.77754 12.80306 12.82856 12.85403 12.87947 12.90489 12.93029 12.95566 12.98101 13.00633 13.03163 13.05690 13.08215 13.10738 13.13258 13.15776 13.18291 13.20804 13.23315 13.25823 13.28329 13.30832 13.33333 13.35832 13.38329 13.40823 13.43315 13.45804 13.48291 13.50776 13.53259 13.55739 13.58217 13.60693 13.63166 13.65638 13.68107 13.70573 13.73038 13.75500 13.77960 13.80418 13.82873 13.85326 13.87778 13.90226 13.92673 13.95118 13.97560 14.00000 14.02438 14.04874 14.07307 14.09739 14.12168 14.14595 14.17020 14.19443 14.21864 14.24282 14.26699 14.29113 14.31526 14.33936 14.36344 14.38750 14.41154 14.43555 14.45955 14.48353 14.50748 14.53142 14.55533 14.57923 14.60310 14.62696 14.65079 14.67460 14.69839 14.72217 14.74592 14.76965 14.79336 14.81706 14.84073 14.86438 14.88801 14.91163 14.93522 14.95879 14.98235 15.00588 15.02940 15.05289 15.07637 15.09982 15.12326 15.14668 15.17008 15.19346 15.21682 15.24016 15.26348 15.28678 15.31007 15.33333 15.35658 15.37981 15.40302 15.42621 15.44938 15.47253 15.49566 15.51878 15.54188 15.56496 15.58802 15.61106 15.63408 15.65709 15.68007 15.70304 15.72599 15.74893 15.77184 15.79474 15.81761 15.84048 15.86332 15.88614 15.90895 15.93174 15.95451 15.97726 16.00000 16.02272 16.04542 16.06810 16.09077 16.11342 16.13605 16.15866 16.18126 16.20384 16.22640 16.24894 16.27147 16.29398 16.31647 16.33895 16.36141 16.38385 16.40628 16.42869 16.45108 16.47345 16.49581 16.51815 16.54048 16.56278 16.58507 16.60735 16.62961 16.65185 16.67407 16.69628 16.71847 16.74065 16.76281 16.78495 16.80708 16.82919 16.85128 16.87336 16.89542 16.91747 16.93950 16.96151 16.98351 17.00549 17.02746 17.04941 17.07134 17.09326 17.11517 17.13705 17.15892 17.18078 17.20262 17.22444 17.24625 17.26805 17.28982 17.31159 17.33333 17.35506 17.37678 17.39848 17.42017 17.44184 17.46349 17.48513 17.50676 17.52837 17.54996 17.57154 17.59310 17.61465 17.63619 17.65770 17.67921 17.70070 17.72217 17.74363 17.76508 17.78651 17.80792 17.82932 17.85071 17.87208 17.89344 17.91478 17.93611 17.95742 17.97872 18.00000 18.02127 18.04252 18.06376 18.08499 18.10620 18.12740 18.14858 18.16975 18.19091 18.21205 18.23317 18.25429 18.27539 18.29647 18.31754 18.33860 18.35964 18.38067 18.40168 18.42268 18.44367 18.46464 18.48560 18.50654 18.52748 18.54839 18.56930 18.59019 18.61106 18.63193 18.65277 18.67361 18.69443 18.71524 18.73604 18.75682 18.77759 18.79834 18.81908 18.83981 18.86052 18.88123 18.90191 18.92259 18.94325 18.96390 18.98453 19.00515 19.02576 19.04636 19.06694 19.08751 19.10807 19.12861 19.14914 19.16966 19.19016 19.21065 19.23113 19.25160 19.27205 19.29249 19.31292 19.33333 19.35374 19.37412 19.39450 19.41486 19.43522 19.45555 19.47588 19.49619 19.51649 19.53678 19.55706 19.57732 19.59757 19.61781 19.63803 19.65825 19.67845 19.69864 19.71881 19.73898 19.75913 19.77927 19.79940 19.81951 19.83961 19.85970 19.87978 19.89985 19.91990 19.93995 19.95998 19.97999
