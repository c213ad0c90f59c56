-94 143 315 338 210 12 -144 -175 -78 66 152 106 -52 -237 -334 -267 -62 184 341 336 183 -27 -170 -174 -53 97 164 90 -94 -275 -343 -237 -3 242 369 318 129 -86 -199 -160 -9 135 168 51 -155 -323 -338 -179 85 311 384 273 49 -153 -217 -121 53 175 151 -20 -236 -361 -306 -82 197 380 368 186 -58 -214 -203 -49 130 197 97 -123 -324 -372 -223 61 320 414 303 57 -171 -246 -144 53 197 177 -10 -251 -388 -324 -70 230 418 386 168 -99 -253 -216 -29 165 220 85 -166 -370 -388 -184 134 389 441 265 -20 -239 -266 -106 121 238 158 -83 -335 -422 -271 46 351 470 342 52 -216 -301 -167 75 244 212 -17 -298 -440 -334 -25 315 487 398 111 -192 -326 -218 33 242 251 36 -265 -450 -380 -76 289 502 440 152 -181 -347 -256 9 245 280 70 -248 -462 -412 -103 283 521 471 167 -184 -370 -282 -2 258 303 87 -250 -484 -432 -108 303 547 486 160 -213 -399 -293 11 282 320 83 -276 -507 -434 -83 347 583 487 127 -260 -429 -288 45 320 327 50 -325 -538 -418 -22 412 618 463 59 -331 -457 -256 108 365 317 -10 -397 -563 -370 79 504 643 403 -47 -414 -466 -191 198 407 278 -111 -483 -566 -278 215 602 634 295 -187 -494 -439 -81 301 425 192 -243 -564 -527 -129 387 684 572 129 -346 -545 -353 68 401 397 48 -397 -612 -414 81 559 708 430 -86 -494 -531 -200 242 459 288 -152 -540 -581 -213 328 695 636 198 -323 -581 -421 16 394 431 95 -372 -614 -435 70 570 727 438 -100 -520 -555 -205 251 466 283 -170 -549 -557 -158 387 715 600 122 -392 -597 -378 79 423 392 11 -428 -593 -325 206 642 682 299 -241 -574 -487 -80 335 433 149 -302 -566 -423 54 541 702 421 -106 -513 -540 -198 240 428 233 -195 -516 -466 -53 447 686 490 -1 -451 -556 -273 160 402 274 -117 -462 -472 -112 379 655 517 59 -398 -547 -310 105 370 284 -75 -419 -457 -132 342 625 512 81 -370 -530 -316 79 343 272 -65 -389 -429 -117 336 602 487 66 -361 -507 -297 81 322 243 -83 -379 -388 -74 352 583 439 26 -373 -483 -256 104 308 200 -118 -374 -339 -7 391 561 373 -42 -396 -448 -196 140 290 140 -169 -367 -269 83 435 524 279 -132 -421 -397 -116 183 258 64 -224 -347 -174 188 475 467 160 -230 -429 -321 -21 217 205 -31 -276 -300 -54 298 492 371 20 -319 -409 -219 72 228 125 -130 -298 -213 89 393 463 236 -131 -377 -346 -99 152 198 15 -213 -275 -83 239 446 374 63 -266 -387 -238 30 191 120 -102 -261 -190 83 364 431 221 -122 -353 -324 -97 130 167 3 -199 -235 -44 253 423 324 21 -272 -356 -200 45 165 78 -125 -235 -123 145 374 379 138 -178 -346 -270 -42 134 120 -56 -205 -173 58 313 394 224 -85 -312 -308 -113 91 133 -1 -169 -192 -9 251 387 278 -6 -266 -321 -168 44 131 34 -132 -191 -52 198 369 311 53 -219 -322 -204 5 121 57 -104 -184 -76 159 347 325 96 -181 -312 -225 -24 105 66 -78 -172 -90 133 326 329 119 -156 -302 -236 -45 92 71 -68 -163 -91 121 315 326 128 -143 -291 -237 -54 83 66 -62 -153 -84 122 309 317 120 -142 -286 -231 -55 75 60 -66 -147 -68 135 309 304 105 -152 -282 -218 -45 74 46 -74 -139 -48 154 310 283 75 -170 -278 -201 -30 73 28 -86 -130 -17 184 314 256 33 -194 -272 -171 -8 70 10 -97 -114 22 218 314 215 -19 -222 -260 -137 13 60 -17 -111 -87 71 251 300 160 -79 -243 -236 -96 35 44 -46 -112 -48 129 283 275 93 -142 -257 -201 -52 48 18 -74 -99 9 192 298 221 8 -196 -252 -151 -9 49 -13 -94 -71 78 244 287 147 -81 -237 -224 -91 25 30 -51 -96 -16 157 282 242 46 -164 -247 -172 -31 38 -4 -80 -73 63 228 281 159 -59 -223 -225 -105 11 25 -45 -88 -10 155 273 235 46 -159 -240 -168 -36 30 -10 -76 -57 81 233 270 139 -76 -224 -212 -89 14 12 -53 -73 17 180 271 206 5 -181 -232 -146 -22 23 -28 -76 -26 124 253 244 82 -125 -232 -183 -59 17 -7 -64 -51 72 223 263 141 -68 -214 -209 -97 1 6 -50 -62 35 185 266 186 -11 -186 -222 -132 -19 14 -37 -66 7 153 257 213 36 -156 -227 -159 -40 11 -23 -62 -13 124 244 232 73 -127 -223 -176 -60 6 -16 -58 -25 104 233 242 100 -101 -215 -188 -78 0 -12 -54 -30 86 221 247 117 -80 -211 -195 -91 -7 -8 -49 -32 80 213 246 125 -68 -203 -199 -94 -12 -8 -49 -34 78 209 247 129 -65 -201 -198 -99 -13 -9 -46 -30 82 210 243 127 -68 -202 -196 -97 -16 -12 -47 -24 87 216 238 115 -77 -202 -191 -91 -14 -18 -45 -16 102 222 231 95 -95 -207 -183 -84 -11 -19 -45 -3 119 229 219 72 -113 -211 -171 -69 -13 -25 -43 14 143 237 203 39 -139 -210 -155 -58 -10 -30 -35 37 168 242 175 -3 -163 -207 -134 -42 -15 -36 -25 70 194 240 136 -47 -185 -198 -109 -29 -19 -38 -4 105 218 223 90 -97 -203 -178 -84 -21 -24 -36 25 146 234 191 31 -142 -205 -149 -56 -19 -33 -22 64 185 234 145 -38 -179 -195 -116 -36 -21 -34 3 113 218 214 78 -103 -200 -171 -80 -25 -28 -28 42 165 234 171 -1 -161 -202 -134 -50 -22 -33 -4 97 210 222 99 -80 -193 -179 -93 -31 -27 -26 39 155 233 175 9 -151 -202 -141 -56 -23 -31 -1 98 209 218 97 -84 -194 -179 -94 -33 -29 -22 50 165 230 164 -6 -159 -198 -132 -54 -26 -29 13 117 217 208 70 -106 -199 -169 -83 -32 -31 -11 73 187 226 132 -44 -177 -190 -113 -46 -29 -21 39 152 226 179 19 -142 -199 -143 -63 -31 -25 12 116 213 207 75 -100 -196 -169 -88 -37 -28 -6 83 193 223 122 -55 -181 -186 -109 -44 -30 -16 56 171 228 155 -12 -162 -195 -129 -57 -29 -22 36 146 221 181 28 -137 -197 -147 -70 -32 -24 20 125 216 198 58 -113 -196 -163 -84 -39 -26 12 106 207 210 82 -87 -191 -175 -94 -41 -27 4 94 200 217 105 -71 -186 -180 -105 -48 -29 0 83 190 222 118 -54 -178 -185 -113 -50 -30 -4 77 186 221 129 -42 -173 -190 -117 -54 -32 -6 76 182 222 132 -39 -175 -188 -122 -56 -30 -4 73 183 222 131 -40 -174 -188 -120 -57 -32 -4 79 184 221 129 -44 -173 -189 -119 -57 -31 2 86 193 219 117 -54 -180 -184 -114 -54 -30 8 95 198 214 104 -71 -183 -180 -107 -52 -27 13 109 206 207 84 -89 -189 -174 -102 -47 -24 26 127 214 197 60 -111 -194 -167 -91 -45 -19 41 146 220 180 27 -134 -196 -154 -81 -41 -9 62 167 223 155 -9 -158 -197 -140 -68 -34 3 84 189 221 123 -49 -175 -188 -120 -61 -29 18 112 209 207 80 -90 -189 -175 -101 -49 -19 41 145 221 183 32 -132 -198 -158 -83 -40 -4 71 176 223 143 -26 -166 -194 -133 -68 -30 14 106 202 210 91 -83 -189 -178 -107 -52 -18 46 148 221 179 27 -137 -198 -155 -85 -40 0 82 187 222 127 -44 -173 -191 -127 -65 -25 32 129 217 198 56 -111 -195 -168 -97 -47 -5 71 177 223 143 -21 -163 -196 -138 -72 -29 24 123 211 204 70 -102 -193 -174 -103 -52 -9 69 176 225 147 -22 -160 -195 -141 -73 -29 29 125 213 202 64 -105 -196 -174 -104 -51 -5 78 182 223 139 -32 -169 -192 -135 -70 -26 39 141 217 191 42 -123 -198 -167 -97 -44 10 96 197 218 110 -63 -181 -188 -123 -62 -13 59 165 225 166 1 -153 -197 -153 -82 -33 28 131 216 201 62 -108 -197 -175 -105 -47 5 94 194 220 118 -58 -181 -192 -128 -64 -14 63 169 227 163 -4 -158 -198 -150 -82 -29 38 141 222 192 45 -122 -200 -168 -98 -42 18 115 210 212 88 -89 -192 -184 -116 -56 0 91 193 224 125 -50 -180 -196 -135 -67 -13 69 175 229 155 -16 -165 -199 -149 -81 -24 51 158 227 176 18 -145 -205 -161 -92 -35 36 142 223 194 45 -123 -202 -172 -101 -42 25 129 220 206 68 -107 -201 -181 -113 -48 19 117 213 214 89 -90 -198 -189 -119 -56 11 108 209 220 103 -75 -191 -193 -126 -57 5 101 204 223 112 -67 -189 -195 -132 -64 2 97 202 228 118 -61 -188 -198 -135 -66 2 98 200 225 124 -57 -187 -198 -137 -67 0 98 202 227 121 -58 -188 -200 -137 -67 3 100 205 228 115 -64 -190 -201 -134 -65 6 107 210 226 108 -73 -191 -199 -132 -61 14 115 215 221 97 -85 -199 -195 -126 -56 20 127 220 215 80 -100 -203 -191 -122 -50 30 140 228 207 57 -120 -208 -184 -112 -41 45 153 235 194 33 -139 -212 -176 -103 -31 61 172 238 175 2 -160 -211 -167 -91 -16 81 193 237 149 -32 -178 -211 -153 -77 -1 102 209 231 117 -68 -194 -203 -140 -63 20 132 227 219 76 -104 -210 -194 -123 -47 45 158 238 195 31 -142 -214 -179 -105 -25 74 187 241 162 -19 -175 -213 -160 -82 -1 108 212 233 117 -73 -200 -207 -139 -60 30 143 235 213 61 -123 -213 -193 -116 -37 63 180 245 176 -3 -167 -220 -171 -90 -4 105 214 236 121 -67 -200 -210 -144 -61 32 148 240 211 53 -131 -217 -190 -115 -29 74 191 247 161 -24 -181 -220 -165 -82 9 126 229 231 93 -97 -211 -205 -134 -48 55 175 247 186 9 -161 -223 -180 -97 -6 109 221 240 117 -77 -205 -213 -144 -58 46 163 246 198 27 -152 -225 -187 -105 -11 104 218 244 128 -66 -205 -216 -150 -61 40 166 248 204 32 -151 -226 -190 -107 -10 105 221 244 123 -73 -207 -219 -148 -60 48 174 253 198 16 -161 -227 -187 -99 -1 120 230 240 107 -93 -217 -216 -140 -47 65 191 256 180 -9 -179 -230 -179 -89 15 143 246 229 71 -123 -226 -207 -128 -30 93 217 255 146 -54 -203 -228 -162 -68 49 176 258 203 22 -163 -233 -190 -104 3 131 242 239 92 -108 -224 -215 -137 -35 87 214 259 154 -46 -204 -231 -167 -71 45 180 259 204 20 -166 -237 -193 -102 10 140 250 238 79 -121 -232 -217 -130 -24 104 229 257 134 -73 -216 -232 -157 -56 70 202 266 179 -18 -192 -239 -183 -84 37 173 263 216 31 -161 -242 -201 -107 7 144 255 240 77 -125 -236 -219 -131 -19 116 241 258 121 -89 -226 -232 -154 -44 89 223 267 156 -51 -213 -241 -173 -65 67 202 271 187 -15 -195 -247 -189 -85 44 185 271 211 19 -175 -249 -202 -104 24 167 269 230 47 -154 -248 -215 -117 5 152 264 243 75 -136 -246 -226 -129 -6 137 258 253 96 -117 -243 -233 -142 -21 124 253 264 115 -101 -237 -239 -155 -30 115 246 270 128 -90 -232 -243 -159 -38 108 244 274 140 -79 -232 -246 -165 -44 101 241 277 147 -72 -230 -249 -172 -48 101 241 278 152 -69 -229 -251 -173 -49 100 239 280 153 -69 -231 -253 -174 -50 102 243 282 149 -72 -234 -255 -172 -47 104 247 281 145 -80 -238 -254 -170 -42 113 255 280 137 -90 -243 -254 -166 -34 124 264 278 124 -104 -251 -251 -160 -22 137 269 274 106 -121 -256 -250 -149 -11 153 278 266 86 -138 -263 -243 -137 7 171 289 254 60 -161 -271 -237 -123 26 191 293 237 32 -185 -274 -226 -106 49 212 300 216 -3 -209 -276 -213 -86 77 238 302 190 -40 -229 -273 -197 -62 107 258 295 154 -81 -250 -269 -178 -34 138 283 283 116 -125 -266 -259 -153 -2 172 296 264 64 -165 -278 -246 -127 36 208 307 233 11 -204 -283 -223 -94 77 244 310 190 -47 -239 -279 -198 -54 122 274 300 140 -106 -264 -270 -171 -13 169 301 275 76 -162 -281 -254 -133 38 217 314 234 5 -215 -292 -227 -89 91 260 313 179 -68 -253 -285 -194 -36 149 297 294 107 -141 -282 -269 -151 21 208 319 255 25 -202 -295 -240 -100 85 259 322 190 -60 -254 -292 -200 -41 152 302 297 109 -143 -289 -273 -148 27 220 326 249 12 -216 -301 -238 -88 103 279 322 172 -87 -272 -295 -187 -18 180 318 287 72 -178 -303 -265 -128 63 251 335 216 -38 -251 -305 -219 -54 148 309 313 116 -145 -299 -284 -158 33 230 336 249 1 -233 -311 -240 -79 125 302 326 150 -117 -292 -296 -174 13 216 340 267 22 -223 -317 -255 -94 113 298 334 165 -106 -292 -305 -186 2 213 344 276 32 -219 -322 -259 -97 114 301 339 167 -107 -296 -308 -188 7 223 348 274 25 -228 -328 -262 -92 126 313 340 156 -124 -303 -310 -181 24 241 357 265 1 -245 -331 -252 -74 149 329 333 128 -151 -320 -306 -160 52 268 363 241 -37 -273 -333 -235 -45 185 349 319 85 -193 -335 -294 -131 94 304 362 196 -92 -302 -330 -209 1 233 368 287 22 -241 -344 -270 -85 152 341 347 134 -158 -332 -316 -161 63 287 375 232 -58 -293 -344 -230 -20 217 372 309 47 -231 -351 -287 -102 141 343 360 149 -150 -335 -329 -174 61 293 385 236 -58 -299 -352 -235 -17 231 383 311 36 -246 -361 -288 -91 160 358 359 130 -175 -350 -327 -157 90 319 390 214 -95 -322 -356 -219 18 268 398 285 -11 -282 -368 -272 -50 210 386 340 73 -229 -369 -314 -114 147 362 379 151 -164 -358 -345 -172 83 328 401 224 -96 -332 -367 -225 24 285 411 282 -26 -299 -380 -269 -35 237 404 332 43 -257 -385 -309 -90 186 391 371 110 -210 -381 -338 -138 136 368 399 172 -159 -369 -363 -185 89 343 417 226 -107 -352 -383 -225 41 311 427 274 -55 -330 -396 -262 -4 279 430 316 -4 -301 -404 -294 -43 246 427 353 43 -272 -406 -320 -84 213 421 378 88 -243 -405 -343 -117 182 411 400 130 -215 -402 -363 -147 152 399 418 164 -186 -400 -378 -174 127 388 432 195 -159 -394 -393 -200 102 378 444 224 -134 -387 -407 -221 81 365 454 249 -115 -380 -414 -238 62 358 459 269 -96 -375 -422 -252 48 351 466 283 -82 -373 -429 -264 37 347 471 294 -72 -370 -435 -272 29 345 475 305 -64 -371 -440 -281 27 344 479 308 -63 -370 -444 -283 26 346 483 307 -67 -376 -448 -284 30 356 491 308 -71 -382 -453 -282 38 366 493 301 -83 -393 -456 -276 52 380 498 291 -99 -406 -456 -266 67 396 500 278 -122 -419 -458 -255 90 414 500 258 -146 -433 -456 -236 115 433 499 235 -174 -448 -450 -218 148 456 493 203 -208 -464 -447 -189 181 476 484 168 -245 -478 -435 -159 220 501 469 124 -283 -493 -419 -120 263 519 446 78 -325 -505 -398 -76 312 538 417 21 -368 -512 -370 -23 362 547 376 -39 -408 -514 -335 32 412 551 329 -105 -447 -506 -290 99 458 544 270 -177 -485 -497 -236 168 501 528 199 -247 -514 -474 -174 243 541 497 118 -316 -534 -442 -101 320 570 451 31 -385 -546 -394 -19 396 584 388 -66 -448 -546 -336 72 466 581 307 -163 -502 -532 -264 171 530 558 212 -264 -544 -500 -173 273 580 513 101 -357 -570 -449 -69 374 610 440 -18 -442 -577 -379 43 469 616 344 -146 -515 -563 -290 166 551 587 228 -269 -567 -525 -179 293 611 529 90 -385 -599 -462 -51 417 641 435 -56 -487 -602 -369 91 525 635 313 -207 -565 -573 -249 243 611 584 159 -350 -616 -514 -108 388 661 490 -8 -476 -631 -416 57 524 666 352 -183 -574 -604 -283 230 625 614 186 -347 -636 -540 -121 400 685 512 -7 -494 -655 -429 65 549 686 356 -204 -603 -624 -274 264 662 622 159 -388 -667 -542 -89 450 716 495 -56 -544 -676 -407 127 610 698 308 -273 -653 -624 -221 344 714 602 79 -468 -702 -511 3 545 741 429 -162 -620 -684 -334 244 692 680 200 -388 -710 -592 -107 477 763 526 -59 -579 -725 -429 154 663 736 302 -317 -706 -653 -196 414 774 603 26 -543 -752 -499 79 638 777 377 -258 -702 -702 -265 366 781 662 91 -515 -773 -555 25 618 807 436 -218 -699 -740 -317 334 790 705 133 -497 -791 -595 -9 614 833 473 -195 -709 -770 -346 328 806 730 157 -497 -814 -620 -19 626 856 490 -196 -727 -791 -355 338 829 746 153 -518 -837 -630 -3 657 877 485 -221 -756 -805 -338 378 861 746 120 -559 -864 -621 40 706 892 457 -271 -799 -810 -298 441 901 729 63 -621 -890 -591 113 773 900 399 -352 -850 -802 -226 532 939 686 -28 -699 -909 -532 219 849 887 309 -455 -902 -771 -121 643 970 612 -150 -788 -915 -440 354 927 848 180 -578 -950 -706 26 772 978 499 -301 -881 -889 -303 520 994 765 17 -717 -977 -597 210 897 947 341 -477 -965 -823 -118 700 1030 633 -183 -856 -968 -433 430 1004 865 133 -665 -1019 -700 116 877 1016 440 -410 -976 -900 -205 664 1069 711 -119 -848 -1021 -503 388 1023 924 189 -649 -1054 -755 83 887 1057 483 -397 -1002 -943 -228 675 1102 742 -114 -874 -1057 -516 410 1060 945 181 -686 -1091 -763 118 935 1079 465 -447 -1047 -952 -180 742 1133 716 -180 -939 -1074 -462 500 1111 918 99 -771 -1126 -708 228 1016 1068 371 -558 -1111 -913 -51 861 1151 622 -316 -1031 -1054 -328 655 1164 834 -57 -899 -1136 -579 417 1114 1003 200 -724 -1161 -796 159 1008 1118 444 -517 -1128 -965 -100 853 1180 667 -291 -1047 -1092 -349 663 1185 855 -58 -924 -1162 -576 445 1143 1005 173 -768 -1190 -773 220 1054 1113 393 -586 -1168 -935 -9 930 1177 592 -391 -1109 -1056 -232 775 1202 764 -188 -1015 -1142 -436 604 1186 913 12 -897 -1189 -623 416 1138 1027 202 -756 -1200 -780 225 1060 1110 381 -606 -1183 -915 39 961 1164 542 -446 -1135 -1019 -141 842 1189 685 -287 -1069 -1097 -307 712 1188 810 -131 -987 -1149 -461 576 1169 909 16 -891 -1177 -596 441 1129 989 159 -786 -1186 -711 303 1073 1052 286 -680 -1179 -810 172 1011 1093 403 -570 -1157 -891 49 940 1121 506 -468 -1122 -956 -64 863 1133 594 -366 -1079 -1008 -169 788 1139 669 -273 -1035 -1044 -259 711 1131 733 -184 -984 -1068 -339 637 1118 784 -105 -935 -1085 -408 570 1099 825 -36 -886 -1094 -468 507 1076 857 24 -839 -1096 -516 451 1052 880 78 -796 -1094 -554 401 1029 894 121 -760 -1087 -581 360 1006 906 156 -724 -1080 -605 327 985 909 181 -695 -1070 -618 301 964 908 200 -675 -1057 -622 282 949 904 209 -659 -1044 -622 273 935 896 210 -650 -1033 -613 271 921 886 204 -644 -1021 -601 273 914 869 192 -647 -1009 -581 286 908 851 173 -652 -993 -556 301 902 829 149 -663 -979 -523 325 899 801 115 -680 -962 -487 353 897 773 75 -700 -945 -443 386 895 739 31 -722 -923 -393 423 894 697 -18 -746 -899 -337 464 888 655 -75 -768 -864 -274 505 883 605 -134 -794 -830 -208 550 872 551 -199 -816 -786 -134 596 859 484 -270 -834 -734 -57 636 838 413 -339 -846 -675 27 676 808 336 -413 -852 -605 113 713 771 250 -484 -848 -525 196 741 724 158 -552 -835 -441 284 765 669 63 -617 -808 -343 370 777 602 -41 -676 -770 -240 451 777 523 -148 -722 -712 -130 525 768 434 -253 -755 -640 -19 592 741 332 -357 -775 -554 96 645 699 219 -456 -773 -455 211 688 639 97 -547 -751 -340 321 712 564 -31 -624 -707 -215 420 719 471 -157 -678 -639 -86 511 704 361 -285 -714 -549 47 584 667 237 -405 -722 -439 182 636 608 99 -512 -704 -315 306 669 520 -44 -596 -652 -175 415 674 415 -190 -655 -572 -29 511 650 290 -329 -683 -462 117 581 600 143 -452 -673 -333 256 626 517 -12 -553 -630 -185 380 639 405 -170 -621 -546 -31 483 618 272 -317 -649 -431 123 558 562 117 -448 -638 -289 270 603 469 -50 -547 -580 -132 398 609 345 -214 -609 -483 32 495 575 196 -366 -623 -348 189 561 498 25 -488 -586 -194 331 585 384 -148 -571 -500 -23 447 565 235 -312 -601 -373 145 527 500 63 -447 -573 -215 297 562 388 -120 -542 -494 -42 421 551 239 -292 -578 -366 133 505 486 64 -435 -556 -205 290 545 373 -125 -530 -471 -26 416 527 216 -300 -561 -336 150 498 457 32 -440 -526 -165 306 532 333 -161 -525 -429 16 428 498 163 -332 -543 -279 193 499 413 -29 -461 -484 -101 343 512 268 -220 -523 -366 86 449 457 82 -385 -512 -198 258 501 343 -117 -487 -423 -10 391 482 174 -304 -514 -274 175 470 394 -24 -439 -460 -92 330 486 246 -222 -501 -333 100 435 424 54 -387 -477 -155 272 479 296 -154 -477 -372 36 397 441 114 -334 -482 -206 219 462 331 -96 -450 -397 -11 362 448 156 -289 -477 -242 176 443 353 -50 -427 -411 -49 330 447 187 -253 -469 -266 144 425 365 -19 -402 -417 -74 307 441 206 -226 -462 -279 125 412 368 1 -382 -415 -89 291 436 215 -213 -449 -283 111 399 366 7 -374 -412 -90 282 428 213 -207 -445 -277 111 395 358 4 -370 -401 -83 282 419 201 -213 -433 -261 116 389 347 -11 -372 -388 -69 290 409 184 -224 -429 -241 134 390 327 -34 -376 -367 -43 297 399 156 -246 -421 -212 158 391 303 -67 -386 -342 -9 314 383 120 -274 -408 -174 188 391 269 -110 -393 -308 32 334 361 70 -304 -389 -128 222 388 224 -157 -398 -267 82 350 334 12 -335 -363 -72 259 379 170 -210 -396 -217 134 363 293 -52 -362 -324 -11 296 361 106 -264 -381 -151 191 368 238 -127 -379 -271 59 327 328 27 -312 -352 -79 241 364 168 -200 -380 -207 130 349 280 -59 -351 -304 3 290 341 83 -268 -363 -126 200 357 209 -149 -369 -239 87 326 298 -11 -324 -321 -35 262 343 119 -235 -359 -152 168 347 229 -117 -356 -251 60 310 303 12 -303 -321 -52 243 341 132 -216 -354 -162 153 337 234 -103 -346 -251 51 300 300 17 -296 -317 -55 238 330 130 -211 -348 -155 153 329 224 -108 -338 -239 60 298 289 4 -296 -302 -40 241 322 111 -223 -336 -133 169 325 201 -131 -336 -216 81 302 267 -27 -305 -281 -8 257 305 72 -246 -320 -98 192 322 164 -166 -331 -177 117 307 233 -75 -314 -244 36 275 282 20 -274 -294 -48 224 307 107 -212 -319 -125 163 312 184 -133 -321 -195 92 293 241 -50 -299 -250 18 259 281 35 -259 -290 -56 209 299 115 -200 -311 -127 152 300 182 -129 -313 -188 90 286 234 -53 -295 -239 24 255 271 21 -259 -275 -41 213 291 94 -210 -299 -102 165 295 156 -150 -305 -159 113 286 208 -85 -296 -210 58 264 243 -18 -273 -250 -2 233 271 47 -239 -275 -60 194 284 104 -191 -291 -110 151 285 157 -139 -295 -160 105 274 203 -82 -289 -200 55 258 235 -28 -268 -234 8 233 258 30 -240 -260 -37 203 271 81 -204 -276 -82 168 276 125 -166 -282 -126 131 273 166 -121 -283 -163 93 263 199 -74 -276 -194 55 248 226 -30 -260 -222 16 227 246 15 -238 -245 -23 206 259 57 -214 -259 -60 178 266 94 -184 -268 -91 152 265 131 -150 -273 -123 123 261 160 -118 -273 -149 96 255 184 -84 -268 -175 67 243 205 -52 -260 -193 39 233 220 -19 -245 -215 13 218 232 12 -232 -228 -14 201 242 40 -214 -239 -37 185 248 66 -197 -248 -62 166 250 90 -176 -253 -82 151 252 110 -157 -258 -101 133 250 131 -137 -258 -116 117 246 147 -118 -256 -133 101 243 161 -99 -256 -146 86 239 173 -82 -252 -157 68 231 182 -67 -248 -168 57 226 191 -52 -243 -176 46 222 199 -37 -240 -186 34 216 204 -24 -232 -191 24 210 208 -14 -229 -195 16 202 211 -3 -222 -199 8 199 214 5 -219 -202 2 194 215 12 -215 -204 -5 190 216 16 -209 -206 -8 186 215 21 -208 -206 -10 183 215 23 -204 -207 -11 182 216 25 -203 -205 -13 180 216 25 -201 -205 -11 179 213 23 -200 -205 -12 179 213 21 -203 -200 -9 180 210 18 -202 -197 -6 184 209 13 -206 -193 -1 185 204 6 -207 -192 4 188 202 0 -209 -185 12 189 193 -9 -211 -178 18 192 191 -16 -212 -173 26 195 185 -28 -217 -164 36 198 178 -43 -218 -156 47 202 167 -55 -221 -144 59 205 159 -67 -222 -136 70 207 148 -82 -221 -122 81 207 137 -95 -221 -110 93 212 122 -114 -220 -93 108 211 107 -128 -216 -80 118 211 91 -142 -211 -62 131 210 72 -156 -204 -44 143 204 50 -170 -195 -26 156 199 26 -183 -182 -7 166 189 3 -194 -168 14 179 178 -22 -203 -153 37 186 163 -49 -208 -137 60 195 146 -72 -211 -116 80 199 124 -99 -210 -93 97 200 104 -123 -205 -70 118 201 74 -147 -197 -45 137 195 46 -167 -185 -19 155 186 13 -182 -167 7 170 175 -19 -194 -149 38 180 156 -52 -201 -124 63 192 131 -84 -203 -99 90 195 103 -117 -198 -70 113 194 73 -143 -191 -40 136 190 34 -166 -172 -7 157 176 -2 -184 -153 26 173 159 -42 -196 -125 55 183 132 -79 -196 -96 86 191 100 -117 -193 -62 114 190 64 -144 -181 -30 140 181 20 -170 -161 7 162 163 -25 -187 -133 45 176 138 -65 -194 -103 79 184 104 -105 -191 -65 108 185 64 -141 -178 -29 137 178 17 -168 -155 8 158 157 -29 -185 -127 50 176 129 -76 -191 -89 85 183 88 -118 -182 -51 118 180 42 -152 -166 -10 147 164 -7 -176 -137 32 166 137 -59 -185 -100 72 179 100 -105 -182 -59 109 180 53 -146 -166 -17 139 164 -2 -172 -137 30 162 138 -54 -183 -99 70 175 97 -106 -179 -57 110 172 48 -147 -159 -10 142 158 -9 -172 -129 35 162 129 -65 -181 -88 81 171 83 -118 -171 -43 118 169 29 -153 -146 6 150 146
0.00000 0.05528 0.11003 0.16427 0.21800 0.27124 0.32400 0.37630 0.42815 0.47956 0.53054 0.58110 0.63125 0.68100 0.73036 0.77934 0.82795 0.87620 0.92409 0.97164 1.01884 1.06571 1.11226 1.15848 1.20439 1.25000 1.29531 1.34032 1.38504 1.42948 1.47364 1.51752 1.56114 1.60450 1.64759 1.69044 1.73303 1.77538 1.81749 1.85936 1.90100 1.94241 1.98359 2.02455 2.06529 2.10582 2.14614 2.18625 2.22615 2.26586 2.30536 2.34467 2.38378 2.42271 2.46145 2.50000 2.53837 2.57656 2.61458 2.65242 2.69008 2.72758 2.76491 2.80208 2.83908 2.87592 2.91260 2.94913 2.98550 3.02171 3.05778 3.09369 3.12946 3.16509 3.20057 3.23590 3.27110 3.30616 3.34108 3.37587 3.41052 3.44504 3.47943 3.51369 3.54782 3.58182 3.61570 3.64946 3.68309 3.71661 3.75000 3.78327 3.81643 3.84947 3.88240 3.91521 3.94791 3.98050 4.01298 4.04535 4.07761 4.10976 4.14181 4.17376 4.20560 4.23733 4.26897 4.30050 4.33194 4.36327 4.39451 4.42565 4.45670 4.48765 4.51850 4.54926 4.57993 4.61051 4.64099 4.67139 4.70169 4.73191 4.76204 4.79208 4.82204 4.85191 4.88169 4.91140 4.94101 4.97055 5.00000 5.02937 5.05866 5.08787 5.11700 5.14605 5.17503 5.20393 5.23274 5.26149 5.29016 5.31875 5.34727 5.37571 5.40408 5.43238 5.46060 5.48876 5.51684 5.54485 5.57280 5.60067 5.62847 5.65621 5.68387 5.71147 5.73901 5.76647 5.79387 5.82121 5.84847 5.87568 5.90282 5.92990 5.95691 5.98386 6.01075 6.03757 6.06434 6.09104 6.11768 6.14427 6.17079 6.19725 6.22365 6.25000 6.27629 6.30252 6.32869 6.35480 6.38086 6.40686 6.43280 6.45869 6.48453 6.51030 6.53603 6.56170 6.58731 6.61288 6.63839 6.66384 6.68924 6.71460 6.73989 6.76514 6.79034 6.81548 6.84058 6.86562 6.89062 6.91556 6.94045 6.96530 6.99010 7.01484 7.03954 7.06419 7.08880 7.11335 7.13786 7.16232 7.18674 7.21111 7.23543 7.25971 7.28394 7.30812 7.33226 7.35636 7.38041 7.40441 7.42838 7.45229 7.47617 7.50000 7.52379 7.54753 7.57124 7.59490 7.61851 7.64209 7.66562 7.68911 7.71256 7.73597 7.75934 7.78267 7.80596 7.82920 7.85241 7.87558 7.89871 7.92179 7.94484 7.96785 7.99082 8.01375 8.03665 8.05950 8.08232 8.10510 8.12784 8.15054 8.17321 8.19584 8.21843 8.24099 8.26351 8.28599 8.30844 8.33085 8.35322 8.37556 8.39786 8.42013 8.44236 8.46456 8.48672 8.50885 8.53094 8.55300 8.57502 8.59701 8.61897 8.64089 8.66278 8.68463 8.70646 8.72824 8.75000 8.77172 8.79341 8.81507 8.83670 8.85829 8.87985 8.90138 8.92287 8.94434 8.96577 8.98717 9.00854 9.02988 9.05119 9.07247 9.09372 9.11493 9.13612 9.15727 9.17840 9.19949 9.22056 9.24159 9.26260 9.28358 9.30452 9.32544 9.34633 9.36719 9.38802 9.40882 9.42959 9.45033 9.47105 9.49173 9.51239 9.53302 9.55362 9.57420 9.59474 9.61526 9.63575 9.65622 9.67665 9.69706 9.71745 9.73780 9.75813 9.77843 9.79870 9.81895 9.83917 9.85937 9.87954 9.89968 9.91979 9.93988 9.95995 9.97999
