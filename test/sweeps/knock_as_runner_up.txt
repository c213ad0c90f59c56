1 75 137 181 202 197 163 108 40 -34 -104 -162 -195 -204 -186 -141 -78 -3 69 133 182 203 199 167 114 46 -30 -101 -160 -194 -205 -186 -144 -81 -9 66 132 178 203 199 171 116 47 -28 -100 -160 -194 -206 -187 -147 -84 -8 67 130 178 204 201 170 117 46 -28 -99 -159 -197 -207 -188 -147 -83 -10 66 132 181 206 201 171 115 45 -30 -105 -160 -196 -207 -187 -144 -83 -6 68 135 183 207 200 168 113 40 -33 -107 -163 -200 -207 -187 -139 -75 -2 74 138 186 206 200 163 107 35 -41 -111 -168 -200 -205 -183 -137 -69 4 81 147 189 207 198 160 101 27 -48 -118 -173 -203 -205 -179 -129 -61 15 89 152 195 209 195 154 93 20 -57 -128 -179 -207 -205 -174 -121 -50 28 101 161 197 208 191 149 82 5 -71 -136 -187 -207 -202 -166 -110 -38 42 112 168 204 207 187 136 68 -8 -84 -148 -193 -208 -200 -159 -98 -21 53 125 177 206 207 178 125 52 -25 -98 -159 -199 -209 -193 -145 -82 -5 72 140 189 209 202 168 108 33 -43 -116 -171 -206 -212 -183 -133 -62 15 91 155 196 211 195 155 90 14 -63 -132 -185 -207 -206 -172 -115 -43 36 112 170 204 209 187 140 70 -9 -86 -151 -194 -211 -198 -159 -95 -20 59 132 183 209 207 175 121 48 -32 -108 -167 -204 -211 -189 -140 -70 8 86 148 197 213 200 159 97 21 -59 -131 -183 -209 -208 -176 -119 -45 35 112 168 206 212 189 140 71 -10 -88 -154 -197 -212 -200 -157 -92 -15 65 135 186 211 208 173 114 41 -42 -114 -173 -208 -213 -185 -135 -64 17 95 159 201 214 197 153 86 6 -72 -145 -192 -213 -204 -167 -106 -29 51 125 178 211 210 182 126 52 -30 -106 -168 -205 -214 -193 -141 -72 5 87 152 198 214 201 159 93 13 -66 -137 -187 -214 -209 -173 -111 -36 45 121 179 211 212 183 129 56 -26 -103 -166 -205 -215 -195 -146 -75 5 85 152 199 215 201 159 92 15 -66 -139 -190 -216 -208 -170 -112 -34 50 124 181 210 213 184 128 53 -30 -108 -172 -209 -215 -193 -143 -69 10 93 158 203 218 201 156 87 6 -76 -147 -196 -216 -206 -165 -100 -23 59 131 187 217 212 177 118 39 -43 -120 -181 -212 -214 -187 -131 -58 27 106 171 210 218 195 143 72 -10 -90 -159 -202 -218 -202 -156 -87 -6 76 148 197 218 208 166 102 20 -61 -136 -193 -216 -212 -177 -113 -35 47 125 184 216 216 185 127 46 -36 -113 -178 -211 -217 -192 -137 -63 21 102 167 208 219 197 148 75 -10 -92 -159 -205 -219 -202 -156 -88 -6 79 149 201 220 208 164 98 14 -67 -141 -195 -220 -212 -173 -109 -28 54 133 188 217 216 179 117 40 -46 -125 -184 -217 -218 -187 -126 -51 36 113 178 213 219 192 135 58 -25 -106 -171 -213 -221 -197 -145 -70 14 98 165 209 219 201 151 78 -6 -90 -159 -205 -221 -205 -156 -86 -4 81 152 202 223 210 163 93 11 -72 -147 -198 -221 -210 -168 -102 -19 69 141 194 223 214 173 108 25 -58 -136 -193 -221 -216 -177 -115 -32 52 130 189 219 217 184 121 39 -45 -126 -185 -219 -220 -185 -125 -46 41 121 184 216 219 189 130 51 -37 -115 -181 -218 -220 -191 -133 -55 31 112 178 217 223 195 137 60 -27 -109 -176 -217 -224 -197 -141 -64 20 105 174 213 222 197 145 68 -20 -103 -171 -213 -223 -200 -146 -70 17 102 168 213 225 202 148 73 -13 -98 -168 -214 -226 -204 -152 -76 11 95 165 212 225 206 153 76 -11 -97 -167 -212 -225 -205 -152 -77 11 94 167 212 224 205 152 78 -6 -93 -164 -211 -227 -205 -153 -78 8 93 168 214 226 205 154 77 -9 -95 -167 -213 -226 -205 -153 -76 11 97 167 215 228 206 150 75 -11 -98 -168 -215 -226 -204 -153 -74 14 100 170 217 227 204 148 70 -17 -102 -173 -216 -226 -203 -147 -70 21 107 175 217 226 201 145 65 -22 -110 -178 -218 -225 -200 -141 -59 29 110 181 223 225 198 136 59 -33 -116 -182 -224 -227 -195 -136 -53 36 123 186 222 226 194 130 48 -42 -127 -191 -224 -225 -191 -124 -41 49 131 193 227 224 185 119 35 -55 -136 -199 -226 -220 -181 -114 -27 61 142 203 227 219 178 107 20 -71 -147 -206 -230 -220 -172 -100 -12 79 155 208 229 215 168 91 4 -86 -161 -213 -230 -211 -161 -84 6 95 170 215 232 208 153 75 -16 -103 -174 -222 -231 -203 -147 -65 24 112 179 222 230 201 140 56 -37 -122 -190 -224 -226 -195 -128 -46 47 130 193 229 224 189 119 33 -59 -141 -202 -229 -222 -180 -109 -19 69 150 208 231 217 172 98 8 -82 -161 -213 -233 -213 -164 -86 5 95 170 219 232 207 154 72 -17 -107 -180 -225 -233 -204 -143 -61 35 120 188 226 229 195 131 45 -46 -134 -197 -229 -228 -187 -119 -32 63 145 206 233 222 178 104 13 -76 -157 -211 -235 -216 -166 -90 -1 93 169 219 234 210 155 74 -17 -108 -178 -226 -233 -202 -143 -57 36 123 191 231 230 194 128 41 -56 -140 -203 -233 -225 -183 -112 -20 71 154 210 235 220 173 96 5 -90 -168 -218 -234 -214 -159 -76 14 107 182 225 234 205 143 59 -36 -125 -194 -231 -231 -194 -125 -37 56 142 204 233 227 182 108 16 -79 -159 -213 -236 -219 -168 -88 5 99 174 222 237 211 152 68 -27 -117 -188 -229 -235 -198 -134 -46 49 136 200 234 230 186 114 22 -71 -156 -212 -237 -222 -172 -94 0 93 172 223 236 212 154 70 -25 -116 -187 -231 -234 -201 -133 -47 49 138 203 234 228 184 113 21 -75 -156 -215 -238 -222 -169 -90 5 97 177 223 236 213 151 67 -31 -121 -192 -231 -234 -196 -128 -40 60 144 209 236 227 182 106 11 -83 -166 -222 -237 -219 -161 -78 16 111 185 230 237 206 141 51 -44 -134 -198 -235 -232 -189 -118 -24 74 157 217 239 223 171 87 -7 -98 -179 -226 -237 -211 -147 -61 35 127 198 234 234 193 123 31 -67 -154 -212 -238 -227 -175 -96 -3 97 175 224 241 214 154 67 -31 -122 -196 -235 -237 -198 -126 -34 61 151 214 238 227 179 97 3 -93 -174 -226 -240 -214 -153 -68 31 123 197 238 237 195 127 34 -66 -153 -213 -241 -227 -176 -95 -2 98 176 227 241 214 148 63 -36 -129 -200 -239 -235 -193 -122 -29 69 156 216 242 227 173 91 -9 -103 -183 -232 -240 -210 -142 -55 44 136 203 240 236 189 113 19 -81 -165 -223 -242 -223 -164 -79 21 114 191 233 239 204 133 42 -58 -146 -211 -242 -230 -182 -101 -3 94 177 230 242 216 151 65 -36 -130 -201 -239 -237 -195 -120 -26 74 160 220 242 226 170 85 -15 -112 -189 -237 -244 -208 -136 -44 57 146 213 244 233 182 102 3 -93 -179 -231 -243 -217 -150 -61 38 134 205 240 239 194 116 20 -79 -165 -223 -243 -224 -166 -79 24 120 196 238 241 203 130 35 -67 -157 -218 -245 -228 -176 -92 7 107 189 235 242 210 142 49 -53 -145 -213 -244 -233 -181 -104 -3 97 179 232 245 215 150 60 -43 -137 -207 -244 -237 -192 -109 -11 87 175 230 244 221 158 68 -33 -130 -202 -242 -238 -196 -121 -19 81 166 226 246 225 163 76 -28 -123 -200 -242 -241 -200 -124 -29 74 163 226 247 225 165 82 -22 -121 -196 -240 -241 -203 -129 -31 69 160 222 247 227 169 82 -18 -117 -196 -240 -243 -204 -129 -34 69 159 224 249 227 173 84 -17 -116 -197 -242 -244 -203 -133 -35 68 159 224 250 230 173 84 -16 -117 -195 -241 -243 -205 -131 -31 68 161 224 248 232 171 82 -21 -119 -198 -242 -245 -202 -128 -30 72 163 227 248 229 168 79 -24 -124 -201 -244 -243 -199 -123 -26 81 168 228 249 226 164 73 -31 -128 -204 -245 -241 -197 -117 -17 86 175 231 250 222 159 65 -39 -137 -211 -246 -241 -192 -110 -8 95 180 235 250 219 150 55 -48 -145 -217 -251 -236 -186 -101 2 104 189 239 247 214 140 42 -61 -156 -224 -252 -235 -177 -89 15 118 199 244 247 206 128 30 -74 -167 -230 -252 -230 -166 -75 32 132 207 247 243 198 116 13 -91 -178 -236 -251 -222 -152 -58 49 146 218 250 240 189 100 -5 -107 -193 -243 -250 -213 -138 -41 66 161 226 253 235 172 81 -24 -126 -205 -247 -244 -199 -121 -21 88 177 235 253 224 156 60 -45 -143 -218 -252 -239 -188 -101 3 108 194 243 251 214 136 38 -69 -165 -228 -253 -233 -170 -77 29 130 208 252 245 198 116 13 -93 -183 -239 -251 -221 -150 -52 56 153 223 254 237 180 90 -15 -119 -202 -248 -249 -207 -125 -23 83 174 234 254 227 159 62 -45 -147 -217 -251 -242 -187 -99 8 111 196 246 250 212 134 31 -77 -169 -234 -255 -229 -164 -67 40 141 216 253 243 192 105 -4 -110 -196 -246 -252 -214 -134 -33 72 168 233 257 232 167 69 -36 -141 -216 -254 -246 -192 -105 3 109 195 247 254 215 135 34 -74 -171 -235 -255 -231 -164 -67 42 144 218 255 242 189 103 -7 -113 -198 -247 -251 -210 -132 -28 81 176 237 258 228 160 60 -48 -149 -221 -254 -242 -185 -96 13 120 205 251 251 206 124 21 -89 -182 -242 -256 -224 -153 -50 59 159 228 258 240 176 83 -28 -133 -211 -255 -250 -200 -112 -5 104 193 248 256 218 140 37 -73 -170 -237 -259 -232 -165 -67 43 146 223 258 243 187 96 -14 -119 -205 -252 -254 -206 -123 -16 92 187 241 256 222 147 45 -65 -164 -232 -257 -236 -172 -75 37 141 218 258 247 193 99 -7 -116 -201 -250 -254 -210 -128 -22 91 182 243 257 225 151 50 -64 -162 -234 -260 -239 -172 -74 33 141 221 258 250 194 102 -10 -118 -202 -254 -256 -210 -124 -18 91 186 246 260 226 148 45 -69 -168 -237 -260 -236 -169 -70 43 148 225 257 244 186 94 -17 -125 -210 -255 -254 -205 -117 -4 103 195 250 259 218 139 34 -81 -178 -243 -261 -232 -158 -55 59 161 232 261 240 176 79 -34 -140 -221 -258 -250 -194 -102 12 119 208 257 256 209 122 11 -100 -195 -249 -259 -221 -140 -34 77 179 242 261 232 158 56 -59 -161 -234 -261 -242 -175 -77 37 143 224 261 250 190 96 -16 -127 -212 -256 -256 -205 -115 -3 109 198 252 260 216 131 25 -88 -185 -246 -262 -228 -149 -44 70 170 240 263 236 165 63 -51 -157 -232 -263 -246 -180 -82 33 142 220 260 251 193 98 -16 -126 -213 -258 -257 -205 -115 -3 109 201 255 258 216 130 22 -93 -190 -249 -263 -226 -145 -40 77 178 243 265 234 159 53 -60 -164 -238 -264 -243 -172 -70 45 152 230 263 246 185 86 -29 -138 -221 -263 -256 -195 -100 14 127 213 259 259 204 113 1 -112 -205 -257 -260 -214 -126 -14 101 196 252 263 222 138 29 -87 -185 -251 -264 -228 -149 -42 74 176 245 266 235 162 55 -64 -167 -239 -267 -241 -171 -67 49 157 233 266 245 180 78 -38 -147 -228 -268 -252 -189 -90 26 137 222 264 254 196 102 -15 -127 -216 -262 -258 -205 -112 3 120 210 260 260 209 121 5 -108 -203 -259 -261 -218 -129 -16 98 197 254 264 221 139 26 -90 -191 -252 -265 -228 -145 -33 83 184 250 264 231 153 43 -75 -179 -247 -266 -237 -160 -51 68 171 242 268 240 166 57 -61 -167 -240 -266 -242 -170 -65 54 161 238 268 246 178 71 -47 -156 -234 -269 -250 -182 -79 40 154 231 270 250 186 84 -34 -146 -230 -268 -254 -191 -89 29 140 225 268 254 193 93 -25 -137 -224 -264 -257 -197 -99 20 132 221 266 261 202 104 -16 -132 -219 -265 -260 -201 -104 10 127 217 265 260 205 108 -6 -125 -217 -264 -261 -208 -112 5 120 213 265 261 208 113 -5 -120 -213 -263 -263 -210 -113 3 120 213 264 262 212 116 -1 -117 -211 -264 -262 -212 -115 2 118 212 265 262 213 118 2 -116 -211 -264 -265 -211 -119 -1 119 214 264 265 214 116 1 -119 -212 -265 -263 -210 -117 3 120 215 264 265 211 116 -4 -119 -215 -265 -266 -210 -114 5 121 216 266 265 207 113 -8 -126 -217 -266 -263 -207 -110 9 129 218 267 261 205 105 -13 -132 -223 -268 -261 -203 -102 17 133 224 271 261 202 101 -20 -137 -225 -270 -262 -197 -95 25 140 230 270 258 193 91 -32 -146 -233 -272 -257 -190 -88 35 151 236 273 255 185 81 -42 -156 -239 -274 -253 -181 -73 50 162 242 275 248 175 67 -57 -169 -247 -274 -246 -169 -59 63 173 251 274 243 165 53 -71 -179 -254 -273 -239 -157 -43 80 187 254 273 237 149 34 -86 -193 -259 -272 -229 -143 -26 97 201 261 271 226 135 16 -106 -208 -265 -270 -220 -125 -6 115 213 268 269 212 115 -5 -125 -220 -270 -264 -207 -106 16 136 228 272 263 200 95 -27 -144 -235 -275 -259 -191 -84 40 156 241 277 252 182 72 -52 -166 -246 -276 -250 -172 -59 65 177 253 277 243 161 46 -78 -186 -259 -274 -237 -150 -32 92 197 263 275 228 136 17 -105 -208 -267 -272 -222 -124 -3 119 218 272 271 211 112 -12 -133 -225 -274 -265 -200 -96 30 147 236 276 260 188 82 -44 -161 -244 -277 -255 -177 -67 62 174 252 277 245 165 47 -78 -187 -260 -276 -239 -149 -31 96 200 264 276 229 135 11 -113 -212 -270 -272 -217 -117 4 127 223 275 267 203 100 -26 -146 -237 -278 -261 -192 -81 46 162 244 277 254 177 62 -65 -178 -253 -278 -245 -161 -42 84 193 264 277 233 143 20 -105 -210 -270 -274 -222 -124 0 124 222 275 268 207 106 -22 -143 -232 -279 -261 -193 -83 43 162 247 279 254 176 62 -67 -181 -257 -279 -244 -156 -38 91 198 266 276 231 136 13 -112 -216 -270 -271 -216 -115 10 132 230 276 267 200 92 -33 -155 -243 -279 -259 -184 -69 60 175 256 282 246 162 43 -86 -196 -264 -279 -232 -140 -17 110 214 272 275 219 117 -9 -135 -231 -278 -268 -199 -91 37 157 245 281 259 179 66 -65 -178 -257 -282 -245 -159 -37 91 200 268 279 233 135 9 -118 -222 -277 -275 -214 -107 22 144 237 281 267 192 81 -48 -170 -252 -283 -252 -170 -52 80 192 264 282 238 145 22 -109 -213 -275 -275 -218 -118 12 137 233 278 267 198 88 -42 -162 -249 -283 -257 -176 -57 76 188 263 283 242 149 25 -103 -212 -272 -276 -222 -120 8 135 230 282 268 199 89 -41 -164 -248 -284 -257 -177 -54 75 188 265 282 239 147 20 -107 -214 -273 -278 -222 -117 12 140 238 282 268 195 82 -49 -168 -252 -284 -255 -168 -49 82 195 266 283 235 139 13 -116 -219 -278 -274 -214 -107 24 148 241 283 264 187 69 -61 -181 -261 -285 -248 -157 -33 98 207 272 282 228 123 -4 -132 -232 -282 -271 -200 -88 44 166 253 285 257 170 52 -82 -196 -269 -285 -237 -138 -12 119 222 278 275 212 102 -27 -156 -246 -285 -261 -183 -64 69 187 264 285 244 152 22 -108 -217 -276 -277 -219 -111 19 144 243 283 265 192 74 -59 -181 -262 -287 -247 -156 -29 101 212 276 280 225 119 -11 -139 -239 -284 -269 -195 -79 56 177 260 287 250 160 37 -96 -209 -274 -281 -225 -121 9 139 237 285 269 195 79 -55 -175 -259 -287 -252 -161 -37 98 210 278 281 227 121 -8 -139 -238 -287 -270 -193 -77 57 178 261 288 250 161 32 -102 -212 -278 -283 -225 -118 17 144 242 288 270 192 73 -63 -185 -265 -288 -247 -155 -26 110 220 280 279 219 108 -25 -153 -247 -287 -264 -185 -61 73 191 270 289 241 143 12 -121 -226 -283 -277 -211 -98 37 163 255 290 259 174 47 -85 -204 -275 -286 -232 -129 2 135 238 285 271 200 80 -54 -177 -262 -289 -251 -159 -31 105 216 281 281 221 112 -23 -152 -247 -291 -265 -184 -61 76 195 272 290 240 138 7 -126 -231 -287 -277 -206 -92 48 172 259 289 256 168 35 -100 -212 -281 -284 -226 -116 19 148 246 288 268 189 65 -74 -193 -271 -289 -242 -140 -8 127 233 286 276 205 87 -49 -175 -262 -290 -255 -161 -32 104 217 282 283 222 111 -24 -154 -251 -292 -267 -182 -55 83 203 276 288 235 132 -2 -137 -238 -289 -275 -196 -76 63 185 269 292 247 150 18 -119 -229 -287 -280 -211 -95 42 171 261 291 258 167 35 -102 -217 -282 -285 -223 -112 24 156 253 291 265 179 51 -86 -208 -279 -287 -236 -125 9 143 244 293 271 191 67 -72 -194 -273 -291 -243 -139 -5 131 237 289 276 202 79 -57 -185 -270 -291 -251 -151 -19 120 230 288 281 209 93 -47 -176 -265 -293 -256 -161 -29 110 225 285 285 218 103 -37 -166 -259 -296 -262 -167 -39 101 216 284 287 223 111 -29 -160 -256 -294 -265 -176 -44 95 214 282 288 229 116 -21 -154 -254 -294 -269 -179 -51 89 208 281 289 231 122 -16 -150 -252 -291 -270 -184 -57 85 206 280 291 233 124 -15 -149 -252 -295 -271 -186 -57 82 204 281 290 235 125 -15 -146 -249 -292 -272 -188 -59 81 205 281 292 235 127 -12 -147 -250 -293 -271 -186 -59 84 206 280 292 236 125 -15 -150 -251 -293 -271 -185 -55 87 209 282 289 234 122 -19 -153 -255 -296 -268 -182 -54 91 211 284 289 229 117 -24 -158 -257 -296 -268 -176 -46 97 217 284 290 226 111 -28 -165 -261 -297 -266 -169 -37 104 223 291 287 223 105 -40 -171 -266 -297 -261 -163 -29 114 230 293 286 214 93 -50 -181 -271 -297 -254 -153 -17 122 237 295 283 206 83 -61 -192 -274 -295 -248 -142 -4 135 246 295 278 197 67 -75 -201 -281 -297 -240 -129 10 151 253 297 273 186 54 -90 -213 -287 -290 -232 -115 27 164 261 299 266 171 38 -108 -225 -291 -288 -219 -97 45 179 271 298 257 154 18 -125 -236 -296 -285 -203 -77 65 193 278 297 246 138 -3 -143 -250 -297 -274 -189 -58 88 211 286 294 234 118 -25 -163 -263 -301 -266 -170 -36 110 227 293 286 217 95 -51 -183 -274 -299 -255 -149 -10 133 243 297 279 198 67 -76 -202 -284 -297 -239 -125 18 156 258 300 271 176 42 -101 -226 -292 -291 -222 -101 48 181 273 301 255 154 12 -130 -243 -296 -282 -200 -69 75 205 283 297 241 126 -20 -157 -261 -300 -270 -174 -39 108 227 293 290 217 95 -51 -185 -275 -300 -252 -145 -5 137 248 299 281 194 61 -85 -213 -288 -298 -233 -115 32 169 267 302 264 162 24 -121 -237 -298 -287 -207 -80 68 199 283 299 245 128 -14 -156 -261 -301 -272 -178 -41 105 229 296 292 217 94 -53 -188 -278 -301 -253 -144 -1 146 253 301 277 188 55 -93 -220 -293 -295 -226 -105 42 182 273 303 258 152 12 -136 -247 -301 -282 -195 -62 89 215 290 295 232 112 -33 -176 -273 -305 -263 -157 -16 129 245 300 284 200 67 -83 -210 -288 -298 -235 -115 31 170 271 305 261 160 17 -129 -243 -299 -284 -200 -67 82 212 290 298 236 115 -32 -171 -272 -303 -264 -160 -17 130 246 301 282 199 66 -87 -214 -292 -298 -233 -111 36 175 271 302 261 156 11 -134 -249 -302 -281 -194 -60 92 219 293 297 229 106 -46 -182 -277 -303 -257 -147 -2 145 254 305 279 186 48 -102 -225 -295 -297 -222 -94 56 192 282 304 251 136 -10 -156 -262 -304 -274 -174 -37 113 237 300 291 212 80 -72 -203 -288 -301 -241 -122 26 168 269 307 266 161 16 -132 -248 -303 -285 -197 -62 91 219 296 299 228 103 -48 -185 -280 -305 -254 -142 5 149 260 308 277 181 41 -111 -237 -300 -293 -213 -80 71 207 290 302 240 122 -30 -172 -273 -307 -265 -158 -14 136 251 305 284 191 53 -98 -227 -300 -296 -222 -94 58 197 285 305 250 133 -17 -165 -269 -309 -271 -168 -22 128 246 304 288 198 61 -90 -221 -297 -300 -227 -99 52 191 284 306 253 137 -15 -162 -268 -308 -272 -171 -25 126 246 304 288 200 63 -90 -221 -297 -299 -229 -96 55 192 286 306 251 136 -18 -163 -268 -310 -271 -168 -21 131 249 307 289 197 58 -94 -225 -298 -296 -225 -94 61 198 287 304 247 127 -23 -168 -274 -309 -267 -159 -11 141 256 307 281 188 48 -105 -234 -303 -296 -216 -82 73 212 295 304 240 113 -40 -183 -281 -310 -258 -147 5 156 267 312 276 174 29 -125 -247 -307 -290 -200 -62 94 225 300 301 224 94 -60 -201 -289 -307 -246 -125 30 176 277 308 264 153 4 -150 -261 -309 -281 -179 -37 120 244 305 291 204 66 -89 -222 -300 -301 -228 -96 58 201 289 307 249 126 -30 -175 -275 -310 -266 -153 0 149 262 313 278 177 30 -124 -247 -307 -293 -201 -61 97 227 302 298 221 90 -65 -208 -294 -307 -242 -116 39 185 281 309 261 144 -12 -161 -270 -312 -274 -168 -19 138 256 310 287 189 45 -111 -238 -307 -296 -210 -71 84 219 301 304 229 97 -59 -201 -291 -308 -247 -123 33 180 281 312 265 146 -7 -158 -270 -312 -275 -170 -18 137 255 313 285 190 44 -112 -241 -309 -296 -211 -68 90 224 303 303 227 93 -66 -207 -295 -309 -243 -117 42 188 284 311 256 137 -16 -169 -276 -314 -271 -157 -5 148 265 314 283 176 27 -129 -252 -310 -291 -197 -52 106 238 307 298 211 72 -87 -223 -302 -305 -228 -95 66 206 295 310 244 114 -45 -191 -288 -313 -256 -134 22 173 280 313 267 154 -3 -155 -268 -315 -279 -169 -19 137 259 313 288 187 38 -119 -247 -311 -295 -201 -58 101 234 307 302 218 78 -84 -221 -304 -306 -229 -95 65 208 299 310 241 113 -47 -194 -291 -312 -254 -129 29 181 282 315 265 143 -12 -166 -277 -314 -272 -158 -4 152 267 316 281 174 23 -136 -258 -313 -287 -187 -39 121 251 312 295 199 55 -105 -239 -309 -300 -212 -70 90 229 308 303 223 84 -77 -219 -302 -306 -233 -99 62 208 298 311 242 111 -46 -195 -292 -313 -253 -126 34 183 286 315 260 136 -21 -173 -282 -315 -266 -151 8 162 275 317 276 160 4 -150 -268 -315 -280 -173 -19 140 263 317 285 181 31 -131 -255 -316 -292 -193 -42 120 248 313 295 201 53 -108 -242 -312 -300 -209 -64 97 235 311 303 216 75 -89 -228 -307 -304 -226 -84 78 222 306 310 232 94 -69 -213 -302 -311 -236 -102 58 207 300 312 244 111 -52 -200 -298 -313 -251 -121 43 192 294 316 255 125 -35 -188 -289 -316 -261 -134 26 183 288 316 264 137 -19 -175 -285 -318 -268 -148 13 170 282 319 271 153 -6 -164 -278 -318 -275 -157 0 158 274 318 280 161 5 -154 -273 -320 -279 -169 -11 149 269 319 283 173 17 -145 -267 -320 -285 -177 -20 140 266 318 289 178 24 -137 -261 -318 -290 -183 -30 132 263 317 290 187 32 -131 -259 -316 -290 -188 -36 127 257 319 294 191 38 -126 -256 -317 -294 -193 -40 124 254 318 295 193 44 -123 -253 -318 -296 -194 -44 121 255 317 297 196 43 -121 -253 -317 -297 -197 -45 120 253 317 297 196 44 -122 -254 -317 -297 -196 -45 118 253 318 296 197 43 -122 -253 -317 -296 -196 -43 122 255 317 297 196 43 -124 -255 -319 -296 -193 -41 125 256 319 296 193 38 -126 -261 -321 -296 -191 -36 130 259 319 293 188 33 -131 -261 -319 -292 -186 -31 134 263 321 291 183 26 -139 -266 -321 -289 -180 -23 143 269 319 287 176 17 -146 -271 -321 -285 -171 -12 152 274 322 282 168 5 -155 -278 -322 -280 -163 1 161 280 322 276 158 -6 -166 -282 -323 -276 -152 13 172 288 322 270 146 -19 -178 -290 -323 -266 -139 27 185 295 320 261 131 -33 -193 -297 -322 -257 -125 41 199 299 319 253 117 -51 -204 -304 -316 -245 -109 58 213 305 318 241 99 -70 -221 -310 -314 -233 -90 78 226 312 312 225 80 -89 -233 -316 -309 -221 -68 100 240 316 306 212 61 -110 -248 -319 -303 -203 -50 120 255 321 300 192 36 -132 -261 -321 -294 -186 -24 141 268 325 288 173 12 -152 -276 -324 -285 -163 2 165 283 324 277 151 -16 -177 -289 -322 -269 -139 27 187 295 322 261 129 -42 -199 -302 -322 -250 -112 58 210 307 317 243 100 -71 -222 -313 -316 -231 -85 86 235 315 309 220 69 -102 -243 -320 -306 -209 -53 116 256 323 299 195 36 -133 -266 -321 -294 -182 -18 147 274 327 285 167 3 -164 -283 -327 -279 -150 16 179 292 325 268 135 -34 -194 -300 -324 -258 -119 51 208 307 320 244 100 -70 -222 -315 -316 -230 -83 90 236 320 310 219 63 -108 -250 -322 -303 -203 -43 127 262 326 297 185 22 -145 -275 -328 -288 -167 -1 163 285 326 278 148 -19 -182 -295 -325 -265 -130 41 200 306 323 252 109 -64 -217 -313 -319 -236 -87 87 235 318 313 220 64 -107 -249 -324 -304 -200 -40 129 263 326 296 182 19 -151 -279 -327 -285 -164 6 173 292 327 272 142 -31 -194 -300 -325 -258 -115 54 214 309 321 241 94 -81 -232 -318 -313 -224 -68 106 247 322 306 203 43 -131 -265 -327 -295 -181 -17 155 280 328 282 159 -11 -178 -295 -327 -269 -132 37 199 306 324 252 108 -67 -223 -316 -319 -232 -80 94 241 323 311 212 53 -121 -262 -325 -299 -189 -24 147 277 328 286 163 -6 -173 -294 -327 -270 -137 36 197 305 325 253 109 -67 -222 -318 -318 -234 -79 96 245 322 311 209 49 -127 -266 -326 -297 -185 -17 154 279 329 282 158 -16 -183 -297 -327 -265 -126 45 209 310 324 244 97 -79 -232 -320 -316 -222 -67 111 253 326 305 196 31 -141 -275 -330 -291 -166 2 173 292 331 273 136 -36 -201 -307 -325 -250 -105 71 228 318 319 227 72 -104 -250 -326 -306 -201 -36 140 273 331 292 170 0 -170 -293 -330 -271 -140 36 199 310 328 251 104 -73 -229 -319 -319 -226 -67 108 255 326 306 198 31 -143 -275 -330 -287 -166 7 177 294 331 268 130 -45 -208 -311 -326 -246 -94 83 238 324 316 217 57 -122 -263 -328 -302 -185 -17 157 285 331 283 149 -25 -191 -304 -331 -259 -114 63 226 318 322 232 75 -103 -252 -329 -309 -200 -32 141 279 333 291 166 -9 -179 -299 -331 -267 -128 48 211 316 325 240 88 -91 -244 -326 -314 -210 -46 133 272 331 298 176 2 -170 -295 -333 -273 -136 42 206 313 328 246 94 -83 -240 -325 -316 -213 -51 127 270 331 300 177 5 -169 -292 -333 -277 -139 39 207 312 329 248 97 -86 -242 -326 -317 -216 -51 127 268 334 297 177 4 -170 -297 -332 -272 -134 44 209 316 328 245 91 -91 -243 -328 -313 -209 -44 134 276 333 293 170 -5 -177 -299 -332 -268 -126 54 217 316 326 237 79 -100 -251 -330 -309 -199 -31 147 283 334 288 157 -20 -190 -305 -332 -259 -111 70 231 323 321 225 62 -118 -265 -333 -305 -185 -12 165 294 336 277 139 -39 -208 -315 -329 -244 -92 91 244 327 314 205 38 -141 -279 -335 -291 -163 14 187 306 333 261 114 -68 -228 -322 -324 -226 -63 118 266 333 304 184 9 -169 -294 -336 -276 -137 45 212 317 328 242 84 -98 -253 -332 -312 -201 -31 149 284 336 288 153 -27 -197 -312 -331 -254 -103 81 242 328 317 213 45 -135 -276 -336 -295 -167 11 186 304 333 264 116 -67 -231 -326 -321 -223 -60 125 270 334 301 178 1 -176 -298 -336 -272 -127 57 222 322 326 231 69 -115 -264 -335 -306 -184 -9 166 298 337 275 132 -48 -218 -320 -329 -238 -78 107 259 334 309 192 16 -164 -293 -337 -279 -136 45 216 321 328 240 80 -105 -257 -334 -310 -191 -17 161 294 337 281 135 -43 -214 -318 -329 -241 -77 105 261 333 307 191 15 -164 -294 -339 -277 -136 47 217 322 329 236 77 -109 -263 -336 -308 -187 -13 169 300 339 275 132 -54 -221 -322 -327 -232 -68 117 266 335 305 183 4 -176 -303 -338 -270 -124 63 229 328 325 225 59 -126 -274 -337 -300 -170 9 186 306 337 265 110 -76 -239 -330 -321 -216 -46 141 282 338 293 159 -23 -198 -316 -333 -254 -97 91 250 333 316 202 27 -154 -291 -338 -285 -143 43 212 320 330 242 80 -110 -261 -337 -308 -187 -8 171 302 338 271 124 -63 -230 -328 -325 -226 -56 131 278 338 298 167 -14 -194 -312 -335 -258 -99 88 248 332 318 205 31 -157 -292 -341 -284 -142 43 216 321 330 238 74 -116 -266 -339 -306 -180 0 182 306 337 268 114 -73 -240 -330 -324 -216 -43 146 287 340 292 152 -33 -208 -320 -333 -246 -83 108 261 337 311 187 9 -175 -303 -338 -270 -121 67 236 330 325 218 44 -141 -286 -341 -293 -154 34 206 321 333 247 81 -106 -264 -340 -308 -186 -4 177 305 340 269 116 -73 -239 -333 -322 -215 -39 146 288 341 290 148 -38 -212 -323 -330 -238 -72 117 269 342 306 177 -7 -188 -311 -339 -261 -104 86 250 336 319 203 24 -160 -298 -342 -279 -133 56 226 329 329 226 55 -133 -281 -341 -296 -157 26 206 319 335 248 83 -110 -264 -339 -311 -183 0 183 311 339 264 108 -82 -247 -338 -320 -206 -27 161 296 342 279 132 -58 -228 -332 -330 -225 -53 139 285 343 295 153 -33 -210 -323 -336 -243 -76 117 272 343 305 174 -12 -194 -313 -339 -258 -97 96 256 339 316 193 9 -176 -306 -342 -271 -115 76 243 334 322 209 31 -158 -298 -341 -283 -131 57 229 331 328 225 48 -142 -289 -344 -292 -150 39 215 327 334 237 64 -127 -278 -343 -302 -163 23 203 320 336 249 81 -112 -269 -341 -309 -177 10 192 315 341 260 95 -99 -260 -340 -313 -189 -3 182 310 342 266 107 -87 -252 -339 -319 -199 -17 170 304 343 272 118 -74 -243 -334 -323 -208 -29 161 300 344 278 126 -65 -238 -336 -327 -215 -36 155 295 345 285 134 -57 -232 -333 -328 -219 -43 146 292 344 288 142 -52 -228 -331 -332 -227 -51 141 290 343 291 146 -46 -224 -331 -334 -232 -53 138 289 345 294 150 -42 -220 -329 -334 -234 -57 135 286 346 298 152 -39 -219 -329 -336 -236 -61 132 284 345 297 157 -38 -217 -329 -334 -234 -61 133 285 346 296 153 -38 -218 -329 -333 -234 -60 135 286 346 297 154 -41 -220 -329 -334 -233 -58 135 288 346 295 151 -43 -221 -330 -335 -229 -53 139 290 346 294 146 -48 -225 -332 -330 -225 -48 145 292 346 290 140 -54 -230 -332 -332 -222 -42 151 295 347 286 133 -63 -236 -338 -329 -215 -35 160 300 347 284 125 -72 -245 -337 -325 -208 -22 169 305 348 277 117 -80 -251 -343 -321 -200 -12 177 311 343 266 106 -92 -260 -343 -318 -187 1 190 316 343 260 91 -105 -271 -345 -312 -177 16 201 323 341 250 77 -119 -278 -347 -304 -164 31 214 327 338 239 62 -134 -286 -348 -294 -148 47 228 334 334 223 45 -152 -297 -347 -286 -132 64 240 339 328 210 24 -167 -308 -347 -277 -113 85 256 342 319 193 6 -186 -317 -344 -262 -93 104 269 347 312 177 -16 -204 -324 -338 -245 -72 127 283 346 299 155 -39 -223 -335 -335 -230 -47 147 297 350 288 132 -65 -242 -340 -326 -207 -24 173 312 347 272 108 -90 -261 -345 -318 -187 4 195 322 344 254 82 -118 -280 -347 -303 -163 34 217 331 336 233 54 -144 -294 -347 -290 -135 62 240 340 327 211 23 -171 -313 -347 -273 -107 95 262 346 316 184 -9 -200 -325 -344 -249 -74 126 283 352 301 155 -43 -227 -335 -335 -226 -41 158 302 351 283 121 -77 -255 -345 -324 -196 -6 188 320 346 259 87 -113 -276 -351 -306 -165 34 217 332 337 231 50 -148 -298 -350 -286 -130 69 248 344 327 200 13 -182 -316 -348 -264 -91 108 276 349 309 167 -29 -216 -333 -339 -232 -50 148 299 349 286 127 -73 -249 -342 -327 -200 -10 186 320 348 260 87 -112 -278 -351 -308 -160 37 223 335 336 227 44 -156 -303 -350 -282 -120 81 256 345 321 191 -4 -196 -326 -345 -253 -74 128 286 352 299 150 -52 -235 -339 -334 -217 -27 173 313 350 269 102 -98 -272 -352 -316 -174 23 213 334 340 235 52 -149 -300 -353 -286 -125 76 253 345 324 194 0 -194 -323 -346 -251 -78 127 286 352 300 148 -55 -236 -343 -333 -211 -23 175 317 351 267 97 -108 -276 -352 -312 -165 34 223 334 340 226 41 -160 -309 -353 -279 -113 92 266 350 318 180 -17 -208 -333 -343 -239 -56 147 298 354 287 127 -77 -255 -348 -325 -190 4 198 327 347 248 67 -136 -293 -353 -295 -136 67 247 345 326 201 6 -191 -326 -348 -254 -78 128 289 353 300 145 -57 -243 -345 -331 -207 -11 187 323 349 259 83 -122 -287 -354 -305 -147 53 238 343 332 209 17 -183 -321 -351 -262 -85 119 284 354 302 152 -53 -238 -341 -334 -210 -17 180 319 350 262 85 -120 -286 -353 -304 -150 52 241 344 334 208 15 -183 -322 -350 -261 -82 123 288 354 301 146 -58 -244 -346 -331 -205 -10 189 325 349 257 75 -130 -289 -355 -296 -139 66 248 347 328 198 0 -199 -330 -348 -249 -66 140 297 356 291 129 -79 -256 -349 -322 -188 10 209 332 346 242 52 -150 -304 -354 -282 -116 91 268 352 316 175 -26 -218 -339 -343 -227 -37 165 313 354 274 101 -108 -279 -355 -311 -159 45 235 343 336 214 17 -183 -322 -350 -262 -81 124 289 357 299 141 -67 -251 -347 -328 -195 2 200 332 348 245 59 -147 -304 -356 -288 -119 90 268 354 318 175 -29 -223 -339 -341 -222 -32 170 316 353 269 92 -116 -285 -358 -307 -150 57 243 348 333 202 5 -197 -329 -350 -249 -62 145 303 356 289 120 -89 -266 -355 -322 -173 28 225 341 340 224 30 -176 -320 -353 -266 -87 121 288 356 300 144 -65 -250 -350 -328 -194 7 205 335 345 239 50 -157 -309 -355 -279 -106 106 279 356 314 161 -48 -239 -348 -337 -208 -10 194 328 351 252 67 -144 -302 -356 -289 -121 89 268 355 319 172 -35 -229 -343 -341 -220 -22 183 324 354 261 75 -135 -298 -357 -295 -128 81 264 354 321 178 -28 -225 -344 -341 -222 -27 179 323 354 264 81 -130 -294 -356 -298 -133 79 261 354 322 180 -26 -222 -342 -342 -225 -27 178 325 355 263 82 -130 -295 -358 -295 -130 79 264 354 321 177 -28 -226 -342 -341 -220 -23 184 325 352 260 74 -137 -299 -359 -291 -125 89 269 356 319 170 -38 -233 -347 -339 -214 -13 192 330 352 251 62 -147 -306 -357 -285 -112 101 278 358 309 157 -53 -245 -352 -332 -200 5 204 337 348 239 47 -162 -317 -358 -272 -94 117 291 358 302 141 -71 -259 -354 -326 -183 27 222 343 343 221 23 -183 -328 -355 -256 -70 142 305 359 288 116 -97 -274 -356 -313 -159 53 243 352 334 201 -6 -207 -338 -349 -237 -42 167 319 358 270 87 -127 -294 -358 -298 -130 83 265 357 321 172 -38 -235 -349 -338 -211 -8 199 335 352 246 51 -161 -315 -360 -275 -96 118 291 360 302 136 -75 -261 -356 -322 -177 35 231 347 339 212 8 -196 -332 -352 -245 -52 160 316 358 277 96 -118 -292 -359 -302 -135 79 265 359 323 172 -37 -236 -350 -340 -211 -5 200 336 351 241 46 -167 -318 -358 -270 -86 126 297 360 295 128 -88 -274 -357 -319 -163 47 242 353 336 199 -10 -214 -341 -347 -232 -31 180 325 355 260 72 -145 -306 -362 -285 -109 108 285 361 308 147 -69 -260 -357 -328 -180 32 231 348 343 210 8 -201 -335 -351 -244 -45 171 323 360 269 82 -133 -302 -362 -293 -119 98 279 358 316 155 -61 -253 -356 -330 -187 27 226 348 342 215 12 -198 -336 -354 -244 -48 165 320 361 270 83 -132 -300 -362 -293 -121 98 279 360 313 148 -66 -257 -356 -329 -180 30 230 349 343 210 6 -204 -337 -352 -238 -39 175 325 360 262 69 -143 -309 -361 -287 -105 114 289 361 304 135 -81 -269 -360 -321 -164 47 246 355 336 196 -17 -219 -345 -345 -220 -17 194 334 354 246 50 -167 -324 -361 -268 -80 135 306 363 290 110 -108 -287 -364 -307 -139 79 266 360 322 167 -47 -246 -356 -335 -195 16 223 348 346 220 15 -198 -336 -355 -243 -43 170 323 360 264 75 -145 -310 -363 -285 -102 118 295 364 301 130 -90 -277 -364 -317 -154 60 257 358 331 181 -36 -236 -351 -338 -204 6 213 346 348 226 22 -191 -336 -357 -248 -49 168 323 362 265 76 -145 -310 -362 -286 -101 118 293 364 301 126 -93 -280 -362 -314 -151 67 262 360 328 175 -43 -243 -356 -339 -197 16 224 349 346 217 8 -202 -340 -354 -237 -33 183 332 360 254 59 -161 -322 -362 -273 -83 139 308 365 288 105 -114 -294 -364 -301 -128 93 279 364 315 149 -71 -265 -361 -325 -169 47 248 356 335 190 -27 -229 -351 -344 -209 2 215 345 348 225 19 -195 -337 -356 -245 -40 177 330 360 259 63 -159 -319 -363 -273 -82 140 310 365 285 102 -119 -297 -365 -299 -121 99 286 363 310 141 -80 -272 -364 -322 -158 61 260 361 331 175 -41 -243 -357 -338 -192 23 231 353 345 208 -5 -217 -347 -349 -224 -16 200 341 355 238 32 -184 -333 -360 -253 -52 168 326 363 265 67 -155 -317 -365 -275 -84 138 309 366 287 101 -121 -302 -366 -296 -118 105 290 366 306 131 -90 -280 -368 -314 -148 76 269 363 322 163 -59 -257 -361 -329 -177 43 247 359 334 188 -29 -237 -357 -342 -198 14 225 352 347 214 1 -211 -348 -352 -225 -13 202 342 356 234 28 -190 -336 -358 -244 -42 180 332 362 256 55 -168 -328 -363 -264 -64 155 320 364 274 79 -143 -316 -366 -281 -92 132 307 366 289 103 -122 -300 -368 -299 -116 110 296 366 302 125 -100 -287 -368 -308 -135 90 282 367 314 144 -82 -274 -365 -319 -154 70 268 365 324 163 -61 -260 -361 -329 -171 51 252 361 334 180 -40 -247 -360 -336 -188 33 240 359 340 194 -24 -234 -358 -344 -203 13 228 354 346 209 -6 -222 -353 -349 -216 -2 215 347 351 222 6 -210 -348 -353 -228 -14 204 344 354 232 21 -197 -342 -360 -238 -27 192 340 359 241 36 -187 -338 -360 -247 -40 180 336 361 252 45 -177 -333 -362 -255 -49 170 329 366 260 56 -169 -328 -363 -261 -62 163 327 364 265 65 -159 -325 -366 -269 -68 159 322 367 273 71 -153 -321 -368 -273 -75 151 318 368 275 80 -147 -318 -367 -276 -83 147 317 367 279 84 -144 -317 -369 -281 -86 143 316 368 282 87 -142 -314 -368 -282 -89 138 314 368 284 89 -138 -314 -369 -283 -90 139 313 369 284 89 -137 -312 -369 -285 -91 137 312 367 284 90 -137 -311 -369 -284 -90 138 312 370 284 89 -138 -314 -368 -283 -88 140 314 370 280 86 -141 -316 -371 -280 -85 140 317 369 280 84 -145 -318 -369 -278 -79 148 320 368 275 79 -151 -320 -368 -275 -74 152 322 368 273 71 -157 -323 -370 -270 -70 158 326 368 267 64 -162 -328 -366 -265 -61 169 331 366 261 54 -173 -333 -365 -256 -49 177 336 364 255 44 -180 -336 -363 -249 -41 185 340 363 244 35 -189 -345 -361 -241 -28 196 345 359 237 21 -202 -348 -359 -231 -16 209 349 356 227 6 -214 -350 -352 -219 0 221 354 352 213 -8 -226 -356 -349 -205 15 233 359 346 197 -24 -241 -360 -343 -191 32 247 362 338 182 -43 -252 -365 -335 -176 54 260 368 332 169 -61 -267 -368 -326 -157 72 275 369 321 148 -83 -280 -370 -316 -137 94 288 370 310 129 -102 -294 -371 -301 -118 116 303 372 299 107 -126 -310 -371 -291 -93 136 316 372 283 84 -147 -321 -370 -273 -69 162 329 369 266 59 -171 -335 -365 -256 -45 183 340 362 245 30 -193 -346 -362 -233 -17 206 349 357 225 4 -219 -355 -353 -211 10 232 358 349 201 -24 -242 -365 -342 -187 41 255 365 336 173 -56 -263 -368 -328 -160 71 275 372 321 145 -88 -285 -372 -311 -128 104 294 373 304 115 -122 -306 -373 -294 -98 136 315 373 283 79 -153 -325 -369 -269 -62 169 336 368 257 44 -185 -342 -364 -244 -25 201 350 360 228 9 -217 -356 -354 -213 11 233 360 348 198 -31 -247 -364 -340 -181 50 261 366 331 164 -70 -276 -371 -322 -145 88 287 371 311 124 -108 -302 -374 -296 -106 129 314 372 285 86 -150 -324 -372 -271 -63 169 334 367 256 42 -189 -344 -363 -240 -19 207 352 357 221 -5 -225 -360 -350 -201 26 244 364 340 184 -50 -260 -371 -331 -163 72 277 372 319 141 -96 -294 -374 -306 -116 120 308 374 291 92 -141 -321 -373 -277 -71 164 334 370 258 45 -186 -342 -363 -239 -20 209 353 357 220 -4 -230 -361 -350 -198 33 249 367 339 174 -56 -268 -372 -325 -150 85 288 374 313 127 -111 -303 -375 -297 -99 137 317 374 282 72 -163 -332 -369 -260 -46 187 346 364 240 17 -213 -354 -355 -215 307 188 79 437 460 -173 -500 -204 -122 -362 -111 498 517 79 35 155 -235 -634 -324 148 106 61 433 523 -14 -375 -201 -175 -421 -221 363 483 165 136 235 -135 -577 -393 5 11 15 398 559 125 -239 -161 -190 -457 -323 220 412 210 212 312 -29 -488 -422 -108 -88 -55 335 560 236 -104 -95 -173 -464 -402 78 321 215 260 379 82 -382 -413 -189 -175 -136 249 531 313 16 -13 -126 -448 -456 -50 213 190 279 425 188 -262 -373 -235 -249 -216 150 476 362 119 73 -61 -400 -483 -159 102 137 267 452 276 -140 -308 -255 -299 -293 47 400 376 200 155 15 -335 -484 -247 -4 71 235 454 349 -23 -229 -240 -328 -352 -53 310 364 254 229 92 -260 -463 -307 -99 -6 185 436 400 80 -142 -209 -333 -395 -146 213 327 287 285 168 -173 -419 -345 -179 -79 123 402 428 169 -53 -160 -320 -423 -226 117 277 294 328 239 -86 -362 -357 -240 -151 52 352 435 242 33 -102 -292 -433 -293 22 216 283 354 297 0 -292 -352 -286 -213 -16 288 425 297 108 -38 -249 -424 -342 -63 148 260 361 342 80 -221 -332 -315 -266 -85 224 405 333 176 23 -200 -407 -378 -140 79 223 359 375 152 -148 -299 -329 -309 -146 157 367 354 230 83 -147 -378 -398 -200 12 180 343 396 211 -76 -258 -329 -338 -203 91 328 363 276 139 -91 -342 -406 -255 -50 135 320 408 263 -10 -214 -319 -359 -249 26 280 361 308 188 -37 -300 -403 -295 -108 87 293 407 304 52 -167 -304 -372 -289 -34 232 348 332 231 15 -256 -393 -328 -158 38 262 401 333 104 -118 -280 -374 -319 -85 185 331 347 265 61 -214 -377 -346 -201 -2 225 391 356 154 -75 -257 -372 -344 -129 139 310 357 295 102 -172 -358 -361 -235 -44 192 373 372 194 -33 -230 -367 -361 -169 95 285 360 317 137 -132 -335 -368 -264 -78 160 358 382 226 5 -204 -355 -370 -202 58 262 356 333 169 -97 -314 -373 -288 -109 131 338 384 254 39 -178 -344 -379 -231 23 240 354 345 195 -65 -292 -375 -308 -134 103 322 389 275 68 -157 -335 -384 -252 -8 220 350 356 214 -37 -272 -371 -320 -155 82 304 390 292 89 -139 -322 -388 -269 -31 202 341 360 230 -15 -255 -369 -331 -172 65 294 387 308 110 -123 -314 -385 -282 -50 188 339 367 242 1 -243 -367 -340 -185 51 280 388 315 122 -112 -308 -384 -291 -64 177 338 368 250 12 -233 -366 -344 -194 41 271 386 323 131 -104 -303 -385 -295 -74 169 335 371 253 21 -227 -364 -348 -199 35 269 384 325 135 -100 -302 -385 -299 -76 167 335 372 255 21 -225 -364 -351 -197 37 267 384 327 138 -103 -303 -382 -296 -75 168 336 370 253 19 -224 -367 -350 -196 39 271 383 324 134 -108 -305 -383 -293 -74 176 339 369 246 12 -231 -367 -348 -187 53 276 382 320 124 -119 -314 -382 -286 -63 183 345 368 236 1 -240 -371 -345 -176 66 286 385 312 110 -132 -323 -380 -275 -48 199 353 363 222 -18 -253 -375 -336 -160 84 297 385 303 93 -152 -333 -378 -260 -27 215 363 357 204 -41 -269 -381 -327 -138 105 311 383 290 71 -172 -343 -372 -240 -2 237 370 345 182 -66 -287 -383 -312 -112 133 326 381 270 40 -199 -354 -363 -217 27 260 374 331 153 -96 -308 -384 -293 -81 164 342 377 245 10 -227 -366 -352 -188 62 284 380 314 118 -130 -326 -380 -270 -45 199 355 364 215 -27 -258 -374 -337 -151 100 308 383 290 80 -168 -347 -372 -239 -4 231 370 349 180 -73 -290 -380 -312 -110 142 332 378 262 35 -207 -364 -360 -203 43 268 379 328 136 -118 -317 -381 -282 -62 186 355 367 224 -16 -247 -376 -340 -156 92 302 382 300 84 -165 -345 -373 -244 -9 234 372 351 177 -69 -286 -383 -313 -103 146 332 378 260 27 -214 -365 -357 -194 48 277 383 321 124 -127 -323 -381 -274 -47 199 357 364 210 -34 -262 -380 -329 -138 110 317 384 284 61 -187 -354 -369 -225 19 253 375 338 152 -100 -310 -383 -291 -75 176 348 372 234 -8 -243 -374 -345 -163 88 300 383 299 83 -167 -347 -374 -239 -2 236 372 349 169 -81 -297 -384 -305 -92 159 343 375 245 10 -232 -372 -349 -174 75 292 383 307 96 -155 -340 -376 -250 -15 230 372 349 179 -72 -289 -384 -310 -100 153 341 376 252 16 -227 -371 -353 -181 71 290 384 309 100 -152 -340 -376 -251 -15 229 370 351 181 -72 -292 -384 -308 -96 154 340 377 249 10 -232 -371 -350 -174 77 297 383 303 94 -159 -343 -376 -242 -3 234 374 349 168 -83 -299 -382 -300 -86 169 346 374 239 -3 -242 -376 -341 -159 92 307 384 295 75 -178 -353 -371 -229 15 253 377 338 150 -105 -313 -384 -285 -61 189 355 368 217 -30 -264 -379 -331 -135 120 323 382 276 47 -202 -363 -363 -204 46 274 382 322 120 -137 -330 -383 -262 -28 217 367 356 187 -68 -287 -385 -311 -102 155 339 378 247 9 -234 -374 -347 -169 85 301 386 297 76 -175 -351 -373 -229 13 255 378 337 146 -109 -318 -386 -281 -55 197 360 367 209 -40 -272 -383 -324 -121 134 331 381 261 27 -220 -371 -355 -182 70 292 385 309 94 -163 -346 -375 -240 3 244 378 341 156 -100 -310 -384 -288 -61 190 359 366 212 -36 -269 -383 -326 -126 133 331 382 264 27 -221 -370 -355 -183 71 293 387 305 89 -165 -348 -374 -235 10 252 382 339 148 -108 -316 -386 -281 -51 201 362 364 203 -49 -276 -385 -320 -110 147 338 380 251 9 -234 -375 -347 -166 92 308 384 291 69 -188 -358 -368 -216 34 267 384 326 126 -134 -332 -383 -261 -24 227 371 354 175 -82 -298 -384 -299 -78 176 354 372 223 -26 -263 -384 -330 -130 128 329 383 265 27 -222 -370 -354 -179 76 298 386 302 83 -175 -355 -372 -224 24 262 382 332 130 -129 -329 -383 -264 -29 223 373 353 177 -79 -300 -387 -299 -77 180 356 374 220 -30 -267 -383 -330 -124 135 331 381 260 18 -229 -373 -350 -169 87 306 386 291 66 -189 -359 -369 -210 42 276 384 321 111 -149 -340 -378 -247 -2 242 379 344 152 -105 -318 -385 -281 -47 207 366 361 195 -63 -289 -386 -309 -93 166 353 375 230 -19 -260 -384 -334 -131 128 327 384 263 23 -227 -374 -352 -169 87 307 386 291 64 -193 -360 -366 -209 46 281 385 317 104 -157 -347 -377 -238 9 253 382 339 141 -121 -327 -385 -268 -28 222 372 353 175 -84 -306 -388 -293 -67 191 362 367 206 -49 -283 -386 -317 -102 160 347 379 236 -13 -256 -383 -334 -136 127 331 383 262 22 -230 -376 -351 -165 95 311 386 286 54 -203 -366 -363 -195 63 292 386 305 85 -175 -353 -374 -224 29 270 384 325 117 -146 -340 -383 -247 -2 247 381 340 143 -117 -325 -386 -269 -30 223 375 354 171 -90 -308 -390 -288 -59 200 367 365 196 -59 -292 -387 -304 -85 177 357 373 219 -35 -274 -386 -322 -111 153 344 378 241 -10 -254 -382 -337 -135 128 332 383 259 15 -236 -376 -347 -155 108 318 386 275 40 -216 -372 -359 -177 84 305 388 292 63 -197 -367 -366 -196 61 291 387 305 83 -179 -357 -373 -216 41 279 386 316 103 -160 -349 -377 -233 20 265 387 328 120 -144 -340 -383 -246 4 252 382 338 138 -127 -333 -385 -259 -14 236 380 345 154 -110 -324 -388 -271 -32 225 375 353 167 -97 -315 -387 -283 -47 212 372 359 183 -80 -305 -390 -293 -59 199 366 364 194 -67 -296 -389 -300 -74 189 361 370 205 -55 -288 -388 -309 -84 177 357 374 214 -43 -278 -388 -316 -98 166 353 376 223 -32 -272 -386 -322 -105 159 351 379 232 -24 -264 -386 -326 -117 151 347 381 238 -14 -261 -386 -333 -121 143 341 382 242 -9 -256 -384 -335 -128 138 339 383 248 -1 -251 -383 -337 -132 133 339 384 253 4 -247 -384 -341 -140 127 334 383 256 7 -243 -383 -343 -141 126 333 386 256 10 -242 -380 -343 -140 124 331 385 259 11 -240 -382 -344 -146 123 331 386 261 11 -240 -381 -344 -146 123 331 384 260 13 -241 -380 -343 -146 121 332 386 260 12 -242 -382 -344 -143 125 335 385 258 9 -245 -383 -341 -141 127 335 384 255 5 -248 -384 -338 -136 132 337 385 252 0 -251 -384 -338 -131 136 340 384 247 -5 -256 -385 -333 -126 143 346 382 239 -14 -260 -385 -332 -119 152 346 381 236 -20 -267 -388 -325 -110 157 350 380 226 -30 -276 -388 -319 -101 167 355 378 220 -40 -282 -390 -314 -91 175 360 371 212 -52 -289 -391 -307 -79 188 364 369 200 -63 -298 -389 -299 -65 198 368 363 187 -77 -306 -390 -287 -50 209 374 359 177 -91 -315 -389 -279 -38 223 376 355 162 -105 -325 -387 -267 -21 236 384 347 145 -123 -332 -387 -256 -4 248 387 337 130 -140 -340 -381 -241 15 265 387 326 112 -157 -351 -378 -226 32 278 390 317 92 -175 -360 -375 -208 53 292 390 305 74 -192 -368 -366 -192 76 306 391 290 49 -211 -375 -358 -172 97 320 388 274 28 -232 -379 -349 -150 122 334 388 255 1 -250 -387 -337 -125 146 345 381 235 -22 -272 -389 -324 -102 168 357 375 216 -49 -290 -392 -307 -74 193 368 367 191 -77 -307 -390 -289 -47 216 380 356 166 -105 -325 -388 -268 -19 240 381 344 139 -132 -339 -383 -245 11 263 388 327 111 -161 -353 -378 -220 42 286 391 309 80 -190 -367 -369 -192 75 308 392 288 45 -218 -377 -356 -161 109 328 388 266 10 -246 -384 -339 -130 140 346 384 236 -24 -271 -389 -320 -97 173 360 373 207 -58 -296 -392 -298 -60 204 373 362 173 -96 -320 -388 -273 -24 236 382 344 140 -132 -339 -384 -244 17 268 390 324 103 -170 -358 -374 -210 57 296 391 301 63 -205 -373 -361 -174 94 321 392 272 22 -236 -383 -343 -136 137 344 384 239 -21 -271 -390 -320 -94 175 362 371 203 -65 -301 -392 -292 -51 215 378 357 164 -108 -327 -388 -260 -8 250 387 335 121 -152 -350 -379 -225 41 284 392 309 76 -196 -370 -367 -184 87 315 390 277 28 -236 -383 -347 -141 133 342 384 240 -22 -272 -391 -320 -92 179 364 371 198 -72 -309 -392 -286 -42 224 380 352 152 -124 -336 -386 -248 12 265 391 325 103 -170 -361 -376 -207 62 300 391 292 50 -216 -378 -355 -160 114 334 387 255 -3 -262 -390 -329 -109 166 358 377 209 -59 -299 -394 -293 -52 216 376 355 159 -115 -335 -388 -254 5 261 389 328 105 -171 -359 -376 -207 62 304 393 291 48 -220 -381 -355 -153 120 337 388 248 -11 -268 -391 -325 -96 178 365 372 197 -74 -309 -393 -284 -36 230 383 347 143 -135 -343 -384 -238 28 277 393 314 83 -190 -371 -366 -184 91 319 392 271 16 -244 -388 -340 -123 152 354 380 221 -48 -290 -393 -299 -59 212 377 357 162 -113 -334 -386 -253 9 264 390 324 99 -176 -365 -370 -197 75 309 394 284 31 -234 -382 -345 -136 141 349 382 229 -38 -287 -394 -304 -66 204 377 360 168 -105 -330 -391 -256 3 263 392 328 99 -175 -364 -372 -196 76 314 391 280 31 -237 -383 -342 -129 146 350 381 222 -46 -292 -393 -300 -61 212 379 360 157 -119 -339 -387 -247 18 273 393 320 87 -189 -371 -368 -183 93 321 391 266 10 -253 -389 -333 -110 166 359 375 204 -68 -308 -391 -284 -33 233 385 343 133 -144 -351 -380 -222 47 293 395 298 53 -218 -381 -356 -152 126 342 386 240 -27 -280 -394 -311 -75 202 375 363 168 -108 -330 -389 -253 9 267 390 322 90 -185 -369 -368 -185 90 323 392 266 7 -256 -392 -331 -103 174 365 371 197 -78 -316 -392 -276 -20 243 390 337 115 -161 -359 -377 -205 67 308 394 284 31 -237 -386 -341 -125 151 355 377 213 -57 -303 -393 -288 -39 230 385 346 136 -145 -352 -381 -219 52 298 394 292 45 -226 -383 -350 -141 140 348 382 224 -47 -295 -396 -296 -49 222 383 350 142 -138 -348 -384 -226 43 293 393 298 51 -223 -383 -349 -142 137 347 386 228 -44 -294 -396 -298 -48 220 383 350 142 -138 -349 -383 -226 48 295 394 294 47 -224 -384 -349 -139 141 351 382 221 -52 -298 -395 -292 -42 230 386 347 133 -147 -353 -381 -216 56 303 396 286 34 -237 -387 -343 -123 154 358 378 209 -68 -307 -396 -280 -24 244 388 337 116 -165 -364 -376 -199 79 315 394 271 14 -253 -392 -332 -102 177 367 372 186 -90 -323 -394 -262 2 265 392 323 90 -191 -374 -366 -174 108 333 388 250 -17 -276 -395 -313 -72 205 378 359 156 -126 -343 -385 -235 39 289 395 299 52 -222 -383 -349 -138 144 352 383 217 -59 -304 -395 -285 -32 241 388 337 117 -167 -362 -377 -196 81 316 394 268 5 -259 -393 -325 -92 188 372 366 174 -106 -335 -390 -247 20 278 394 309 67 -213 -381 -355 -148 133 349 387 223 -50 -298 -395 -289 -35 239 386 341 120 -163 -362 -377 -198 82 320 393 266 4 -262 -393 -322 -89 191 372 365 168 -114 -339 -389 -240 31 287 396 302 54 -223 -384 -349 -137 147 357 380 211 -67 -310 -396 -276 -17 251 394 330 100 -181 -372 -368 -178 106 335 390 248 -22 -280 -396 -308 -59 218 384 351 140 -144 -353 -382 -214 64 310 393 278 17 -250 -392 -331 -101 184 372 367 173 -109 -333 -391 -243 28 284 395 303 54 -225 -385 -347 -132 150 355 379 204 -74 -315 -393 -270 -6 260 393 323 85 -197 -376 -361 -162 123 344 386 230 -45 -296 -397 -291 -35 238 389 339 113 -171 -366 -374 -186 97 329 392 253 -18 -278 -395 -309 -59 218 386 349 137 -150 -358 -380 -206 74 316 393 270 5 -263 -393 -319 -82 200 379 361 156 -129 -348 -386 -223 55 304 396 282 23 -250 -392 -331 -99 185 372 367 172 -114 -338 -389 -236 37 294 397 294 38 -236 -390 -338 -111 174 367 373 181 -101 -333 -389 -246 27 286 397 301 48 -230 -386 -344 -121 162 365 373 190 -93 -329 -392 -252 23 281 396 304 55 -225 -386 -346 -125 160 362 375 193 -91 -325 -394 -255 16 278 396 307 56 -221 -387 -348 -128 157 362 378 193 -90 -326 -394 -255 17 279 397 308 55 -224 -388 -345 -125 161 365 377 192 -91 -327 -393 -250 21 282 395 304 50 -227 -389 -345 -121 166 365 373 187 -99 -332 -390 -245 30 287 398 297 43 -234 -387 -339 -110 176 370 370 177 -108 -338 -392 -235 42 297 396 289 30 -247 -392 -331 -98 188 374 365 163 -123 -346 -387 -222 57 308 396 278 11 -260 -392 -323 -80 203 378 355 143 -144 -356 -381 -206 76 320 396 262 -11 -276 -395 -310 -59 224 385 348 123 -165 -364 -376 -186 101 335 392 243 -36 -293 -397 -291 -34 243 393 335 98 -187 -374 -364 -162 126 348 386 220 -63 -311 -397 -272 -3 266 395 317 69 -214 -384 -351 -132 157 362 376 192 -96 -330 -393 -245 29 290 397 295 33 -243 -393 -330 -99 190 374 363 159 -127 -350 -383 -216 69 315 396 265 -3 -273 -395 -310 -59 223 386 344 120 -168 -366 -370 -180 107 341 390 231 -47 -304 -396 -282 -15 259 395 321 77 -208 -384 -354 -138 151 360 378 192 -92 -330 -393 -246 33 293 397 290 31 -248 -392 -329 -90 197 378 360 149 -141 -355 -382 -202 84 326 393 254 -23 -286 -398 -297 -38 242 391 332 97 -193 -377 -363 -152 137 352 383 208 -78 -322 -396 -256 20 286 397 298 38 -242 -393 -332 -97 189 377 361 153 -136 -355 -381 -205 80 325 393 253 -22 -287 -396 -299 -35 245 391 331 95 -195 -381 -361 -149 142 358 380 199 -90 -329 -394 -247 32 294 397 289 26 -252 -393 -325 -81 206 383 355 137 -155 -364 -378 -187 100 336 390 236 -48 -305 -397 -278 -9 266 396 314 64 -220 -386 -347 -119 173 371 370 170 -122 -345 -388 -217 68 317 397 261 -12 -280 -397 -302 -42 240 393 334 94 -196 -378 -361 -145 145 361 380 196 -95 -331 -391 -241 41 300 397 280 13 -263 -396 -317 -65 220 389 345 117 -174 -372 -368 -165 126 348 387 214 -74 -321 -395 -254 23 288 398 293 29 -250 -393 -323 -80 209 384 351 130 -164 -368 -373 -178 114 342 389 221 -62 -316 -397 -262 13 282 397 299 37 -244 -393 -328 -87 204 382 355 134 -156 -365 -376 -181 113 341 388 225 -62 -316 -396 -262 13 282 398 299 37 -245 -394 -328 -85 204 384 352 133 -160 -366 -375 -177 117 344 387 217 -69 -318 -396 -259 21 287 396 292 26 -251 -396 -321 -74 213 387 348 121 -173 -372 -370 -165 128 352 384 209 -84 -327 -394 -245 37 299 399 281 9 -264 -398 -311 -57 229 390 338 100 -191 -381 -359 -145 149 361 377 187 -107 -340 -391 -226 61 317 396 262 -16 -285 -399 -295 -28 252 396 321 74 -217 -388 -344 -114 178 372 367 156 -137 -356 -381 -197 94 335 393 235 -52 -308 -396 -268 7 280 397 299 36 -246 -393 -325 -78 211 386 348 120 -173 -373 -369 -160 137 354 382 198 -95 -334 -392 -234 52 310 397 266 -10 -282 -399 -295 -29 250 394 321 73 -216 -388 -344 -115 180 376 364 153 -143 -358 -378 -189 105 341 389 225 -65 -318 -395 -257 25 293 400 286 17 -264 -397 -312 -56 230 392 336 95 -198 -382 -355 -133 162 368 371 170 -126 -352 -383 -204 90 335 393 236 -50 -310 -398 -266 11 281 398 294 25 -255 -395 -319 -65 225 390 339 102 -193 -380 -358 -137 159 368 372 171 -124 -351 -385 -206 85 332 392 238 -51 -311 -398 -266 14 287 400 291 25 -257 -395 -315 -59 228 390 335 93 -197 -382 -356 -131 167 372 369 162 -135 -357 -382 -195 102 340 388 223 -68 -318 -396 -252 30 299 399 277 3 -274 -398 -304 -36 246 396 324 73 -220 -387 -343 -106 190 377 358 139 -159 -368 -372 -170 128 350 385 197 -95 -336 -392 -228 63 317 396 253 -32 -296 -398 -277 0 275 398 300 35 -249 -397 -321 -66 224 391 337 98 -195 -382 -355 -130 168 373 369 160 -138 -358 -378 -189 108 343 389 213 -78 -326 -394 -240 48 309 397 265 -18 -288 -399 -286 -15 266 398 307 45 -244 -396 -325 -74 220 390 341 104 -192 -379 -357 -130 168 372 368 158 -141 -362 -378 -186 112 346 387 209 -84 -330 -391 -234 57 315 397 258 -26 -295 -400 -280 -3 276 400 297 28 -256 -395 -316 -57 235 394 330 84 -210 -386 -348 -112 187 379 358 135 -161 -369 -370 -161 136 361 381 185 -112 -347 -386 -209 87 333 393 230 -59 -316 -396 -254 35 304 398 272 -9 -284 -399 -290 -17 265 399 307 42 -245 -396 -323 -69 226 392 337 91 -203 -385 -348 -118 182 377 360 139 -162 -371 -369 -162 136 359 378 184 -117 -349 -386 -204 92 337 390 221 -69 -325 -396 -246 46 311 397 262 -24 -291 -401 -279 0 278 398 296 23 -262 -397 -309 -46 243 395 324 66 -226 -392 -336 -90 209 386 347 110 -189 -379 -355 -129 170 374 367 152 -149 -365 -376 -172 130 356 381 188 -110 -347 -387 -208 90 335 391 223 -70 -326 -393 -242 50 311 399 258 -29 -302 -400 -272 10 287 398 284 9 -273 -399 -299 -28 257 396 310 49 -244 -394 -323 -65 228 392 332 85 -210 -387 -343 -104 195 384 352 121 -179 -377 -361 -138 163 371 368 154 -146 -366 -375 -171 129 357 381 187 -114 -349 -385 -203 97 340 390 216 -82 -331 -392 -231 65 322 396 244 -49 -313 -397 -255 31 302 400 267 -15 -289 -399 -280 1 280 400 289 14 -267 -398 -300 -31 256 398 311 45 -245 -396 -320 -62 232 394 328 75 -221 -391 -335 -90 208 386 343 104 -198 -384 -352 -118 185 379 358 130 -171 -375 -364 -143 159 370 370 157 -148 -367 -372 -166 135 359 378 179 -124 -354 -382 -190 112 348 387 203 -100 -343 -390 -212 87 336 391 221 -75 -329 -392 -232 63 322 397 241 -52 -314 -397 -250 43 308 397 260 -30 -302 -398 -266 17 295 399 275 -7 -286 -398 -282 -1 280 399 290 13 -270 -400 -298 -21 265 400 304 32 -257 -398 -310 -42 251 396 315 52 -242 -395 -321 -61 236 395 327 69 -227 -393 -331 -79 221 393 336 85 -214 -389 -340 -93 206 387 343 100 -201 -385 -348 -110 192 384 351 115 -187 -380 -354 -123 180 380 358 132 -173 -377 -361 -137 167 375 365 144 -160 -371 -367 -151 157 369 370 155 -149 -366 -372 -161 142 365 374 164 -139 -362 -376 -171 132 360 377 175 -126 -359 -379 -182 123 355 381 185 -120 -353 -381 -190 114 350 384 192 -109 -349 -385 -196 108 347 387 202 -103 -346 -388 -204 99 345 387 208 -95 -342 -388 -211 91 341 389 214 -88 -337 -390 -212 84 337 390 220 -83 -334 -391 -219 83 332 391 222 -79 -332 -392 -223 76 331 392 224 -75 -330 -393 -225 73 330 393 227 -72 -328 -392 -229 68 326 392 227 -71 -329 -393 -230 70 325 394 231 -67 -326 -395 -230 68 326 394 231 -68 -328 -394 -230 70 326 394 230 -68 -326 -394 -231 70 327 397 230 -70 -326 -394 -230 70 331 394 229 -70 -330 -393 -226 74 328 392 226 -77 -333 -393 -225 75 332 391 223 -80 -332 -392 -220 82 334 391 219 -83 -336 -391 -214 86 336 389 213 -92 -339 -390 -209 93 341 388 207 -96 -343 -387 -204 100 344 385 202 -105 -347 -385 -198 107 347 385 193 -113 -352 -384 -189 116 354 382 185 -121 -356 -379 -181 125 358 377 176 -130 -358 -377 -172 134 362 375 165 -139 -365 -372 -161 145 368 371 155 -152 -371 -368 -150 157 372 366 144 -163 -373 -364 -138 170 377 361 131 -176 -379 -359 -124 184 380 355 117 -190 -384 -351 -110 196 387 346 101 -202 -389 -342 -94 210 389 338 87 -217 -389 -333 -76 223 394 328 69 -229 -394 -324 -62 239 396 321 53 -246 -398 -312 -44 253 396 306 33 -258 -399 -301 -23 266 400 294 13 -277 -399 -286 -2 282 400 280 -7 -290 -400 -273 18 299 400 264 -30 -304 -399 -255 42 312 399 245 -53 -318 -396 -236 64 325 394 227 -77 -332 -391 -218 88 338 388 206 -98 -346 -388 -194 108 351 381 184 -125 -357 -379 -172 135 363 375 161 -148 -368 -369 -149 158 372 365 137 -172 -378 -358 -124 185 380 353 111 -195 -386 -344 -96 208 390 336 84 -220 -393 -328 -68 233 395 320 54 -244 -397 -311 -39 256 398 302 23 -267 -401 -292 -9 280 399 282 -5 -291 -400 -268 23 302 398 257 -40 -313 -396 -244 56 323 394 231 -71 -333 -390 -217 90 339 388 202 -105 -349 -385 -187 122 356 377 172 -139 -365 -371 -157 155 372 365 139 -171 -378 -359 -121 187 382 347 104 -202 -388 -339 -85 219 394 329 67 -235 -396 -316 -50 251 398 306 31 -264 -401 -295 -9 281 400 279 -8 -295 -398 -264 28 305 397 251 -48 -317 -396 -233 70 331 395 218 -88 -340 -387 -200 109 351 383 181 -129 -363 -376 -162 150 369 369 144 -168 -376 -359 -123 189 385 349 101 -207 -390 -336 -79 224 393 323 57 -244 -398 -312 -35 262 399 294 13 -278 -401 -280 9 295 399 260 -33 -309 -397 -244 57 324 395 225 -79 -337 -389 -206 101 349 383 187 -125 -360 -374 -164 147 370 367 141 -171 -379 -356 -117 193 386 346 95 -213 -392 -331 -70 234 396 315 44 -256 -399 -301 -18 275 401 282 -7 -292 -398 -265 31 309 398 244 -60 -324 -392 -222 84 340 387 200 -110 -352 -381 -176 137 364 372 152 -163 -375 -361 -127 186 384 348 99 -212 -391 -334 -72 232 396 315 45 -255 -399 -298 -18 275 400 280 -11 -297 -402 -257 39 313 396 237 -67 -330 -392 -211 96 346 384 187 -126 -360 -376 -162 153 371 364 134 -179 -382 -351 -103 206 391 334 76 -231 -393 -319 -45 255 398 298 15 -276 -401 -277 16 297 401 256 -45 -318 -395 -228 78 337 389 204 -108 -351 -381 -173 137 366 370 145 -168 -379 -356 -116 195 386 342 84 -222 -393 -323 -54 249 398 302 21 -272 -398 -280 9 297 399 254 -44 -317 -398 -229 76 337 387 203 -109 -355 -381 -170 141 368 364 141 -173 -380 -352 -108 203 388 336 76 -233 -396 -317 -39 261 399 291 7 -286 -399 -270 30 310 398 242 -64 -329 -392 -214 98 346 383 182 -133 -364 -371 -149 166 379 356 113 -198 -388 -336 -78 230 393 318 45 -258 -400 -293 -6 285 399 268 -31 -310 -397 -240 67 332 391 208 -104 -352 -380 -175 138 368 367 140 -175 -380 -351 -103 208 390 331 67 -239 -398 -307 -29 270 400 281 -9 -295 -400 -253 47 321 393 222 -88 -343 -384 -189 127 360 373 153 -161 -377 -358 -116 196 389 339 78 -229 -397 -315 -39 262 400 288 -2 -291 -400 -258 41 316 396 227 -84 -338 -385 -191 121 361 374 155 -162 -377 -358 -115 197 388 335 74 -232 -397 -312 -34 266 400 284 -6 -296 -398 -253 50 322 393 219 -93 -347 -383 -182 134 365 369 143 -172 -380 -349 -102 210 391 328 59 -245 -399 -301 -17 279 399 270 -27 -309 -396 -236 70 333 388 202 -115 -356 -378 -162 156 374 359 119 -196 -387 -337 -77 235 396 312 29 -269 -400 -282 14 299 398 245 -58 -328 -393 -209 103 352 380 169 -148 -369 -361 -127 190 387 341 82 -230 -395 -313 -38 265 400 284 -11 -298 -399 -248 58 327 393 209 -104 -352 -380 -166 150 373 360 126 -191 -388 -340 -78 233 397 312 29 -269 -399 -278 18 304 396 239 -66 -333 -389 -201 116 356 378 159 -159 -376 -355 -112 205 389 331 63 -244 -396 -301 -16 280 401 267 -35 -314 -394 -226 84 344 386 186 -134 -364 -368 -140 177 382 346 90 -222 -395 -317 -40 263 398 285 -11 -302 -397 -244 61 330 390 205 -111 -355 -377 -157 160 377 355 108 -205 -391 -329 -58 249 398 295 5 -286 -397 -258 44 322 393 215 -97 -350 -380 -170 147 373 358 122 -196 -388 -334 -69 241 397 303 14 -282 -399 -264 37 317 396 222 -91 -348 -383 -174 145 371 361 126 -193 -387 -336 -72 238 397 304 16 -280 -397 -265 38 317 396 222 -93 -346 -381 -173 143 371 362 123 -195 -387 -335 -69 241 399 300 12 -282 -402 -263 44 321 393 217 -98 -350 -379 -165 153 375 357 111 -203 -391 -327 -57 250 400 293 -1 -291 -399 -252 57 329 390 203 -112 -358 -375 -152 167 380 349 96 -218 -393 -319 -40 263 400 280 -19 -305 -397 -234 78 341 385 182 -134 -368 -366 -132 189 387 338 73 -238 -398 -302 -12 282 398 259 -46 -322 -391 -211 104 355 377 158 -163 -378 -352 -99 215 393 319 42 -264 -399 -278 21 306 397 233 -81 -340 -384 -181 140 368 364 124 -195 -387 -332 -63 246 397 295 2 -292 -397 -250 61 332 390 197 -120 -360 -369 -142 178 384 342 82 -232 -395 -305 -19 279 401 262 -45 -321 -394 -212 104 355 376 155 -166 -378 -348 -96 220 394 313 32 -270 -400 -270 33 314 394 220 -98 -350 -376 -163 158 376 353 101 -214 -393 -316 -39 266 399 274 -28 -312 -397 -224 93 349 378 167 -154 -376 -353 -106 214 391 319 40 -266 -400 -276 27 311 394 224 -93 -350 -378 -165 155 378 353 103 -215 -393 -318 -37 268 397 271 -31 -314 -395 -219 96 352 378 159 -160 -376 -349 -96 221 393 312 30 -275 -398 -265 40 318 389 210 -108 -354 -374 -151 173 382 342 84 -230 -398 -305 -16 284 399 254 -53 -327 -390 -199 122 361 367 135 -184 -387 -336 -68 244 398 292 -3 -296 -396 -241 72 337 385 179 -139 -370 -360 -116 203 391 325 46 -261 -399 -277 25 310 394 222 -94 -353 -376 -159 163 379 349 91 -226 -397 -307 -19 280 397 256 -51 -326 -390 -198 124 362 366 131 -191 -388 -331 -60 250 399 286 -13 -303 -395 -232 86 345 380 167 -154 -377 -350 -99 218 394 310 22 -277 -399 -259 49 325 389 197 -122 -362 -367 -131 191 387 333 60 -250 -399 -285 16 305 395 227 -89 -348 -380 -161 161 376 349 91 -227 -396 -304 -16 284 399 252 -62 -333 -388 -187 135 367 360 116 -203 -392 -321 -41 267 399 271 -35 -317 -393 -208 109 357 371 141 -182 -385 -336 -66 247 399 288 -11 -302 -395 -227 90 350 379 159 -164 -376 -344 -84 230 395 299 11 -289 -396 -244 69 339 383 178 -144 -373 -354 -105 217 392 311 26 -277 -399 -258 52 329 387 191 -131 -367 -362 -119 202 390 321 39 -269 -399 -267 40 320 392 204 -119 -363 -366 -129 194 388 328 51 -258 -399 -276 28 314 392 212 -111 -358 -371 -137 186 386 331 58 -254 -399 -279 23 312 392 215 -104 -356 -371 -142 181 384 334 65 -249 -398 -282 19 308 393 220 -100 -354 -372 -144 180 385 335 66 -247 -399 -284 17 307 393 218 -101 -354 -372 -144 179 384 335 63 -251 -399 -284 20 310 392 217 -104 -356 -372 -140 182 386 332 60 -252 -398 -279 25 313 393 211 -110 -359 -369 -134 189 389 328 50 -259 -399 -272 35 318 391 203 -118 -363 -364 -125 197 389 321 40 -268 -397 -263 46 326 388 191 -130 -367 -359 -114 211 392 314 26 -278 -397 -253 61 334 384 179 -145 -374 -351 -96 223 396 304 11 -289 -397 -238 78 343 379 164 -161 -379 -344 -77 236 397 291 -10 -303 -394 -223 96 353 371 144 -180 -387 -333 -56 256 398 272 -32 -318 -389 -201 117 365 362 120 -204 -391 -319 -31 275 398 254 -59 -333 -385 -180 145 372 351 93 -225 -395 -299 -5 295 397 230 -86 -349 -376 -152 175 384 337 65 -250 -398 -278 27 315 391 207 -119 -364 -364 -120 204 389 316 30 -277 -397 -253 64 334 382 175 -151 -375 -348 -85 232 395 293 -6 -300 -394 -222 99 354 370 140 -186 -387 -326 -48 263 397 264 -47 -327 -387 -187 137 371 355 99 -222 -394 -301 -5 295 394 230 -88 -351 -375 -147 177 383 331 55 -258 -398 -269 41 322 386 191 -133 -369 -357 -104 218 394 304 10 -292 -395 -232 88 349 375 148 -178 -383 -330 -55 258 397 266 -42 -324 -388 -191 137 368 356 98 -223 -394 -299 -4 296 395 226 -96 -352 -371 -139 188 386 325 45 -266 -400 -260 52 330 384 177 -148 -373 -348 -86 235 396 288 -14 -307 -393 -210 112 360 365 123 -202 -390 -314 -26 281 396 243 -75 -341 -380 -158 169 380 335 61 -254 -396 -273 40 321 387 190 -135 -370 -352 -96 226 393 297 -5 -301 -393 -220 103 355 367 127 -197 -389 -317 -30 277 395 245 -72 -342 -379 -159 167 381 335 60 -254 -399 -270 42 325 386 184 -143 -372 -348 -90 230 395 291 -12 -307 -391 -211 115 360 361 116 -208 -391 -310 -15 288 394 234 -88 -349 -373 -142 184 387 322 41 -269 -397 -253 61 338 380 164 -163 -380 -338 -64 251 398 270 -41 -324 -386 -186 142 372 349 86 -236 -395 -287 17 310 387 205 -122 -363 -359 -108 217 394 300 3 -297 -394 -221 101 356 366 127 -201 -389 -313 -20 283 396 233 -86 -348 -372 -141 186 387 321 39 -274 -395 -249 70 340 378 157 -174 -384 -331 -54 261 397 259 -56 -332 -382 -170 159 376 341 67 -252 -397 -268 43 324 386 179 -147 -375 -345 -78 240 395 279 -31 -318 -386 -186 139 370 350 87 -234 -395 -286 22 312 390 200 -128 -367 -354 -95 228 395 290 -15 -306 -392 -205 122 365 358 103 -222 -395 -294 8 304 391 210 -115 -363 -358 -108 217 393 297 -1 -302 -393 -213 114 361 362 111 -214 -392 -299 -1 298 392 215 -111 -360 -361 -114 211 391 301 2 -297 -391 -217 107 358 361 113 -212 -392 -300 -2 297 392 213 -111 -359 -359 -111 214 392 300 0 -300 -393 -214 113 361 359 109 -216 -392 -297 6 302 392 212 -116 -363 -358 -104 221 394 293 -9 -305 -392 -203 122 366 354 99 -225 -392 -290 16 309 391 199 -128 -370 -350 -91 231 396 283 -25 -315 -387 -190 138 370 348 83 -240 -394 -278 35 322 387 182 -149 -375 -341 -71 247 398 269 -44 -328 -382 -170 160 379 335 57 -258 -395 -259 60 336 377 160 -171 -382 -326 -44 271 396 247 -74 -342 -372 -143 186 386 317 28 -280 -394 -234 91 353 367 126 -200 -390 -306 -12 293 391 218 -107 -360 -360 -110 217 392 293 -9 -306 -390 -200 126 365 351 91 -235 -394 -281 30 319 385 182 -148 -375 -339 -68 252 396 265 -53 -333 -381 -163 169 382 327 45 -269 -395 -243 77 346 372 138 -192 -388 -313 -20 288 392 223 -102 -357 -362 -111 214 391 297 -8 -305 -389 -199 131 368 350 86 -236 -395 -275 38 323 382 173 -156 -375 -332 -58 258 393 251 -67 -340 -374 -145 187 385 316 25 -285 -393 -226 99 355 362 116 -213 -393 -296 8 307 389 200 -130 -368 -349 -83 241 393 271 -40 -327 -382 -169 163 378 329 49 -267 -394 -244 80 345 369 132 -197 -390 -308 -10 295 391 212 -115 -364 -353 -98 228 392 281 -28 -319 -384 -179 153 375 335 61 -259 -395 -251 68 343 372 141 -190 -385 -313 -18 289 391 217 -112 -362 -357 -103 226 393 283 -27 -318 -385 -179 152 376 333 57 -260 -395 -249 72 344 374 137 -195 -390 -306 -12 292 391 212 -117 -362 -353 -93 233 394 275 -37 -324 -381 -170 162 379 328 45 -269 -392 -239 86 349 364 125 -207 -389 -297 6 306 389 197 -135 -370 -344 -74 249 396 261 -58 -334 -375 -151 181 386 317 22 -288 -391 -219 110 360 355 98 -228 -392 -278 33 322 382 170 -161 -379 -327 -44 272 395 235 -89 -351 -362 -117 210 391 291 -13 -312 -386 -187 144 375 339 61 -259 -394 -249 73 344 368 134 -198 -389 -301 -2 300 390 198 -130 -370 -345 -73 250 395 259 -59 -337 -376 -145 187 387 309 12 -294 -390 -209 123 364 350 84 -240 -393 -263 52 332 376 151 -180 -384 -316 -17 290 389 213 -117 -363 -350 -88 240 394 268 -48 -331 -376 -154 181 384 314 20 -289 -390 -213 116 364 349 88 -240 -393 -268 48 334 377 153 -179 -383 -315 -18 291 390 212 -118 -364 -348 -84 242 393 264 -53 -335 -375 -148 185 385 310 12 -294 -391 -206 126 368 344 74 -247 -395 -258 61 339 371 137 -195 -386 -302 1 302 386 195 -138 -370 -338 -62 258 395 246 -79 -346 -366 -125 207 389 292 -16 -312 -385 -181 154 378 330 45 -271 -394 -233 96 356 358 106 -225 -390 -278 35 324 379 160 -174 -379 -317 -25 286 389 215 -118 -363 -347 -81 242 393 260 -59 -336 -372 -141 195 387 302 -2 -304 -387 -190 141 373 335 55 -265 -395 -239 89 349 360 110 -221 -392 -279 33 320 379 164 -172 -382 -315 -23 288 392 211 -120 -365 -346 -77 247 392 255 -67 -341 -370 -129 203 389 293 -13 -313 -384 -178 153 376 326 39 -278 -391 -223 105 358 350 92 -236 -392 -266 56 334 373 141 -192 -386 -300 4 304 386 186 -149 -374 -332 -47 270 393 229 -99 -355 -356 -98 231 393 267 -51 -331 -372 -143 187 387 301 -2 -303 -385 -188 146 375 329 47 -271 -393 -228 100 355 353 94 -234 -393 -265 56 335 371 138 -195 -387 -297 8 308 385 180 -153 -376 -326 -38 277 390 220 -111 -360 -347 -83 245 392 256 -67 -341 -366 -127 207 389 287 -22 -317 -379 -166 167 381 315 22 -289 -388 -204 128 368 340 65 -259 -393 -242 88 351 359 105 -223 -390 -272 46 331 374 144 -189 -386 -300 4 305 383 181 -152 -376 -327 -36 280 390 215 -117 -363 -346 -76 248 390 248 -77 -345 -363 -113 217 391 277 -40 -325 -374 -148 184 384 303 0 -303 -384 -184 152 376 326 36 -277 -390 -215 115 364 344 72 -250 -394 -246 82 347 359 108 -222 -390 -271 45 330 373 142 -193 -386 -297 9 310 382 175 -161 -380 -319 -24 287 388 205 -130 -369 -336 -58 264 393 231 -98 -356 -351 -90 237 392 257 -65 -340 -363 -123 212 388 282 -33 -323 -376 -150 184 385 302 -3 -305 -384 -179 156 378 320 26 -285 -389 -205 130 368 335 59 -264 -390 -230 98 357 351 87 -240 -392 -255 71 343 363 113 -217 -389 -275 43 329 371 141 -193 -386 -295 17 313 380 166 -169 -380 -310 -11 295 385 191 -145 -372 -327 -38 280 388 213 -120 -363 -341 -63 259 391 234 -96 -355 -350 -89 240 390 255 -71 -343 -362 -110 221 390 270 -47 -331 -369 -134 201 388 288 -26 -320 -376 -155 180 384 302 -2 -306 -383 -176 161 378 316 19 -292 -388 -195 140 371 329 42 -279 -388 -214 120 367 337 62 -261 -390 -229 102 357 349 81 -247 -391 -247 82 349 357 99 -232 -391 -260 62 341 364 116 -215 -389 -275 44 329 371 134 -200 -385 -285 26 320 374 151 -184 -385 -296 10 311 381 166 -172 -380 -307 -7 301 383 181 -154 -377 -316 -20 290 386 192 -139 -373 -327 -35 281 389 206 -128 -367 -333 -51 270 390 220 -115 -363 -340 -65 259 388 229 -103 -357 -345 -76 248 389 239 -89 -352 -352 -90 240 390 249 -78 -345 -357 -100 230 390 257 -67 -342 -360 -113 223 388 264 -57 -336 -366 -122 212 388 272 -46 -331 -368 -131 206 388 279 -37 -326 -370 -139 198 388 285 -26 -322 -374 -147 188 384 290 -21 -317 -376 -155 183 382 296 -13 -313 -377 -160 176 379 302 -6 -308 -379 -167 172 379 302 -2 -304 -378 -171 167 380 307 6 -300 -380 -177 163 378 310 12 -297 -382 -180 156 376 313 15 -296 -382 -182 152 378 317 18 -292 -383 -184 152 374 317 20 -292 -384 -188 149 376 319 22 -289 -384 -191 147 373 320 25 -287 -384 -188 145 372 319 25 -288 -384 -190 147 372 318 25 -289 -383 -190 148 373 320 26 -291 -386 -190 146 376 321 23 -289 -385 -190 149 374 316 20 -290 -383 -187 150 375 316 20 -291 -384 -184 152 375 313 16 -295 -384 -182 156 377 310 12 -299 -381 -178 159 377 308 7 -300 -380 -174 164 376 305 2 -303 -379 -169 170 379 303 -2 -307 -379 -163 174 381 299 -8 -310 -377 -158 181 381 293 -16 -315 -374 -152 187 384 289 -25 -320 -371 -142 194 385 283 -35 -323 -368 -135 202 388 277 -41 -328 -365 -128 209 385 268 -52 -335 -362 -117 219 387 261 -62 -340 -359 -106 227 389 255 -73 -345 -354 -95 235 388 245 -82 -349 -349 -85 245 385 237 -95 -354 -343 -72 256 387 226 -108 -360 -336 -60 264 387 214 -120 -365 -330 -45 274 386 202 -135 -371 -323 -29 284 383 190 -149 -373 -313 -15 296 381 175 -163 -378 -303 3 306 378 161 -177 -380 -295 17 313 374 145 -192 -383 -282 34 326 367 129 -207 -388 -270 52 334 361 112 -221 -387 -256 70 343 352 93 -236 -387 -241 88 354 346 75 -254 -388 -226 109 360 336 56 -269 -384 -207 125 366 325 36 -281 -383 -193 146 372 313 13 -297 -378 -171 168 378 300 -8 -308 -373 -151 187 384 286 -30 -323 -366 -129 206 385 266 -54 -336 -359 -108 228 385 250 -78 -346 -350 -82 243 386 231 -101 -357 -339 -60 265 384 211 -127 -367 -325 -32 282 382 189 -147 -373 -310 -8 299 378 166 -177 -379 -294 19 317 371 141 -198 -384 -275 45 331 363 113 -222 -387 -255 72 344 353 87 -244 -385 -232 102 356 335 59 -266 -385 -207 130 369 321 29 -286 -382 -181 156 376 305 -1 -308 -375 -153 185 381 283 -32 -323 -366 -123 212 386 263 -65 -340 -353 -94 238 387 235 -96 -353 -339 -62 265 385 209 -127 -366 -322 -31 286 382 181 -157 -376 -303 5 308 374 151 -189 -383 -281 38 327 361 117 -219 -385 -253 73 344 349 83 -247 -385 -226 110 359 331 46 -272 -382 -195 141 373 313 11 -299 -376 -163 177 380 288 -27 -322 -366 -128 209 386 261 -64 -341 -353 -90 240 385 233 -103 -356 -335 -53 270 382 200 -140 -369 -314 -14 296 377 165 -176 -379 -287 26 319 366 126 -212 -384 -259 69 341 351 88 -245 -385 -228 109 359 332 44 -275 -383 -192 148 372 306 2 -303 -375 -153 186 383 281 -39 -328 -361 -113 222 384 246 -80 -349 -344 -70 256 385 212 -128 -366 -319 -27 290 379 172 -167 -378 -294 20 316 366 131 -207 -382 -263 66 339 349 87 -243 -384 -227 112 360 328 40 -279 -380 -187 154 375 301 -6 -311 -371 -143 197 382 267 -56 -337 -355 -96 237 384 233 -104 -357 -333 -48 274 381 192 -150 -372 -304 3 307 371 145 -196 -382 -270 52 334 355 96 -237 -386 -232 104 359 333 46 -274 -381 -189 149 375 304 -6 -308 -370 -143 198 382 267 -58 -337 -352 -91 242 382 226 -111 -358 -328 -39 282 379 180 -159 -375 -295 14 315 368 132 -207 -383 -257 70 343 347 79 -252 -386 -214 123 365 318 24 -290 -377 -167 175 379 283 -32 -324 -360 -113 223 382 242 -88 -351 -339 -59 267 382 195 -144 -370 -306 0 304 371 145 -197 -380 -267
0.000000 0.049907 0.099628 0.149166 0.198522 0.247699 0.296699 0.345523 0.394174 0.442652 0.490961 0.539101 0.587075 0.634885 0.682531 0.730015 0.777340 0.824507 0.871517 0.918372 0.965074 1.011623 1.058022 1.104272 1.150374 1.196330 1.242141 1.287808 1.333333 1.378718 1.423962 1.469069 1.514038 1.558872 1.603571 1.648137 1.692570 1.736873 1.781045 1.825089 1.869006 1.912795 1.956460 2.000000 2.043417 2.086711 2.129885 2.172938 2.215872 2.258687 2.301386 2.343968 2.386435 2.428787 2.471026 2.513152 2.555167 2.597071 2.638865 2.680550 2.722126 2.763595 2.804958 2.846215 2.887367 2.928415 2.969359 3.010201 3.050941 3.091580 3.132119 3.172558 3.212898 3.253140 3.293285 3.333333 3.373285 3.413142 3.452904 3.492573 3.532148 3.571630 3.611020 3.650319 3.689527 3.728645 3.767674 3.806614 3.845465 3.884229 3.922905 3.961496 4.000000 4.038419 4.076753 4.115003 4.153169 4.191253 4.229253 4.267172 4.305009 4.342765 4.380440 4.418036 4.455552 4.492989 4.530348 4.567629 4.604832 4.641958 4.679008 4.715982 4.752880 4.789703 4.826451 4.863125 4.899726 4.936253 4.972707 5.009089 5.045398 5.081636 5.117803 5.153899 5.189925 5.225881 5.261768 5.297585 5.333333 5.369014 5.404626 5.440170 5.475648 5.511059 5.546403 5.581681 5.616894 5.652041 5.687123 5.722141 5.757095 5.791984 5.826810 5.861573 5.896273 5.930911 5.965486 6.000000 6.034452 6.068843 6.103173 6.137442 6.171652 6.205801 6.239891 6.273922 6.307893 6.341806 6.375661 6.409457 6.443196 6.476877 6.510501 6.544069 6.577579 6.611034 6.644432 6.677775 6.711062 6.744294 6.777471 6.810593 6.843661 6.876675 6.909635 6.942542 6.975395 7.008195 7.040942 7.073637 7.106280 7.138870 7.171409 7.203896 7.236331 7.268716 7.301050 7.333333 7.365566 7.397749 7.429882 7.461965 7.493999 7.525984 7.557919 7.589806 7.621645 7.653435 7.685177 7.716871 7.748518 7.780117 7.811669 7.843174 7.874632 7.906043 7.937408 7.968727 8.000000 8.031227 8.062409 8.093545 8.124636 8.155682 8.186683 8.217640 8.248552 8.279420 8.310244 8.341024 8.371761 8.402454 8.433104 8.463710 8.494274 8.524795 8.555274 8.585710 8.616104 8.646455 8.676765 8.707034 8.737260 8.767446 8.797590 8.827694 8.857756 8.887778 8.917759 8.947700 8.977601 9.007461 9.037282 9.067063 9.096805 9.126507 9.156170 9.185794 9.215379 9.244926 9.274433 9.303902 9.333333 9.362726 9.392081 9.421398 9.450677 9.479918 9.509122 9.538289 9.567419 9.596511 9.625567 9.654586 9.683569 9.712515 9.741424 9.770298 9.799135 9.827937 9.856703 9.885433 9.914128 9.942787 9.971411 10.000000 10.028554 10.057073 10.085557 10.114007 10.142422 10.170803 10.199150 10.227463 10.255741 10.283986 10.312197 10.340375 10.368518 10.396629 10.424706 10.452750 10.480761 10.508740 10.536685 10.564598 10.592478 10.620326 10.648141 10.675924 10.703675 10.731394 10.759081 10.786737 10.814360 10.841952 10.869513 10.897042 10.924541 10.952007 10.979443 11.006848 11.034223 11.061566 11.088879 11.116161 11.143413 11.170635 11.197826 11.224987 11.252119 11.279220 11.306291 11.333333 11.360346 11.387328 11.414282 11.441206 11.468100 11.494966 11.521803 11.548610 11.575389 11.602139 11.628860 11.655553 11.682217 11.708853 11.735461 11.762040 11.788592 11.815115 11.841610 11.868078 11.894517 11.920929 11.947314 11.973671 12.000000 12.026302 12.052577 12.078825 12.105045 12.131239 12.157406 12.183546 12.209659 12.235745 12.261805 12.287838 12.313845 12.339826 12.365780 12.391709 12.417611 12.443487 12.469337 12.495161 12.520959 12.546732 12.572479 12.598200 12.623896 12.649567 12.675212 12.700832 12.726427 12.751997 12.777541 12.803061 12.828556 12.854026 12.879471 12.904892 12.930287 12.955659 12.981006 13.006328 13.031627 13.056901 13.082150 13.107376 13.132578 13.157755 13.182909 13.208039 13.233145 13.258228 13.283286 13.308322 13.333333 13.358322 13.383287 13.408228 13.433147 13.458042 13.482914 13.507763 13.532589 13.557392 13.582172 13.606930 13.631665 13.656377 13.681066 13.705733 13.730378 13.755000 13.779599 13.804177 13.828732 13.853265 13.877776 13.902264 13.926731 13.951176 13.975599 14.000000 14.024379 14.048737 14.073073 14.097387 14.121680 14.145952 14.170202 14.194430 14.218638 14.242824 14.266989 14.291132 14.315255 14.339357 14.363437 14.387497 14.411536 14.435554 14.459551 14.483528 14.507484 14.531419 14.555334 14.579229 14.603102 14.626956 14.650789 14.674602 14.698395 14.722167 14.745920 14.769652 14.793364 14.817056 14.840729 14.864381 14.888014 14.911627 14.935220 14.958794 14.982347 15.005882 15.029397 15.052892 15.076368 15.099824 15.123261 15.146679 15.170078 15.193457 15.216817 15.240159 15.263481 15.286784 15.310068 15.333333 15.356580 15.379807 15.403016 15.426206 15.449378 15.472530 15.495664 15.518780 15.541877 15.564956 15.588016 15.611058 15.634081 15.657087 15.680074 15.703042 15.725993 15.748925 15.771840 15.794736 15.817615 15.840475 15.863318 15.886143 15.908950 15.931739 15.954510 15.977264 16.000000 16.022718 16.045419 16.068103 16.090769 16.113417 16.136048 16.158662 16.181258 16.203837 16.226399 16.248944 16.271471 16.293981 16.316475 16.338951 16.361410 16.383852 16.406277 16.428686 16.451077 16.473452 16.495810 16.518151 16.540475 16.562783 16.585074 16.607349 16.629607 16.651848 16.674073 16.696282 16.718474 16.740650 16.762809 16.784952 16.807079 16.829189 16.851284 16.873362 16.895424 16.917470 16.939500 16.961514 16.983512 17.005494 17.027460 17.049410 17.071345 17.093263 17.115166 17.137053 17.158924 17.180780 17.202620 17.224444 17.246253 17.268046 17.289824 17.311586 17.333333 17.355065 17.376781 17.398482 17.420167 17.441837 17.463492 17.485132 17.506756 17.528365 17.549960 17.571539 17.593103 17.614652 17.636186 17.657705 17.679209 17.700698 17.722173 17.743632 17.765077 17.786507 17.807922 17.829322 17.850708 17.872079 17.893436 17.914778 17.936105 17.957418 17.978716 18.000000 18.021269 18.042524 18.063765 18.084991 18.106203 18.127401 18.148584 18.169753 18.190908 18.212048 18.233175 18.254287 18.275386 18.296470 18.317540 18.338596 18.359638 18.380666 18.401681 18.422681 18.443667 18.464640 18.485599 18.506544 18.527475 18.548393 18.569296 18.590186 18.611063 18.631926 18.652775 18.673610 18.694432 18.715241 18.736036 18.756817 18.777586 18.798340 18.819081 18.839809 18.860524 18.881225 18.901913 18.922588 18.943249 18.963897 18.984532 19.005154 19.025763 19.046359 19.066941 19.087510 19.108067 19.128610 19.149141 19.169658 19.190162 19.210654 19.231133 19.251598 19.272051 19.292491 19.312919 19.333333 19.353735 19.374124 19.394501 19.414864 19.435215 19.455554 19.475879 19.496193 19.516493 19.536781 19.557057 19.577320 19.597571 19.617809 19.638035 19.658248 19.678449 19.698638 19.718814 19.738978 19.759130 19.779269 19.799396 19.819511 19.839614 19.859705 19.879783 19.899850 19.919904 19.939946 19.959976 19.979994
