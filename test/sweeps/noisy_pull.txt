515 618 45 -301 -412 18 -451 -607 82 48 213 -329 44 -30 -618 215 104 913 81 -26 505 90 397 -141 47 383 277 35 -441 217 70 285 82 440 -50 36 267 -411 -156 -183 833 -32 224 228 -118 -647 377 -123 321 -523 -168 512 538 -565 -532 -4 289 87 166 -392 204 435 -185 -609 -313 343 -667 -35 -378 -41 -135 -34 601 171 526 -28 -146 153 -1157 -19 48 -536 178 -189 -965 -79 -363 -197 -100 467 41 -20 145 -691 540 -431 164 -447 -414 -204 754 308 -232 -103 -423 -4 -267 263 -545 -154 -349 -250 324 50 234 484 431 -595 213 -684 -24 785 -34 -141 34 -9 4 -334 421 394 -53 126 275 425 122 235 -105 -419 -203 433 437 62 -254 116 652 502 -282 20 -558 -451 99 22 347 470 335 525 -228 -420 246 1071 125 -460 76 526 -418 354 -231 518 348 131 760 -192 -275 726 -361 917 25 -417 -6 59 52 -123 433 -903 -218 -89 769 -792 -173 -476 -271 229 156 617 -207 105 477 370 -171 409 -366 735 59 -20 153 339 665 -66 -159 198 -353 -637 358 -151 471 -403 -1201 77 67 641 204 158 278 -153 10 -542 186 -364 -176 317 379 -395 833 -234 290 354 92 56 714 398 216 -738 -307 468 45 -424 -249 -95 279 173 437 -331 353 -217 -123 668 29 -10 -55 -161 629 553 245 36 429 -15 181 190 75 648 668 522 -779 701 288 -135 9 454 488 340 9 -15 344 -35 -359 -209 -20 117 883 -550 165 -73 135 581 506 -54 -195 -555 -77 480 -100 270 288 207 462 -62 -340 -471 333 -178 -104 362 -312 730 298 -230 -297 423 -478 -278 16 131 24 143 -140 -56 459 233 -158 700 -793 69 296 363 12 -158 217 -103 213 -1097 161 -318 392 282 241 -177 192 -137 95 -9 -328 762 271 -826 326 -581 -61 -197 -211 109 -110 -607 -49 141 715 -176 -456 -103 271 -378 -293 211 -47 74 -217 -309 -127 -34 -116 136 182 220 184 -368 -416 367 5 35 -459 -107 -302 -350 -222 -589 45 505 -275 -2 -460 268 723 -504 -49 606 142 48 -809 -95 323 580 276 -233 -251 -684 -434 413 -56 -545 494 -670 549 -106 133 289 108 463 -27 -120 -261 -581 -240 432 317 533 1090 262 162 -514 -57 888 220 -27 116 -807 -353 -517 -867 311 434 -42 121 -411 180 267 581 646 223 -48 -308 -211 226 183 0 661 237 23 -26 45 -392 -385 129 -283 -129 513 -66 530 35 631 155 -733 494 -104 -809 75 106 -513 -242 235 541 406 482 466 -997 -276 122 -1064 276 343 -316 -188 -390 32 13 -4 -391 169 -174 339 129 -590 -587 59 -147 185 299 8 -693 -522 229 -382 456 -30 240 -350 -86 -1210 -79 215 -364 -293 15 14 -330 274 -694 405 -547 -302 535 -376 -624 18 -410 -457 -286 -325 -382 -362 664 -278 399 -566 169 -528 -163 264 -211 -747 -190 -88 201 -401 -142 -4 -635 1 -326 179 -24 -87 -1017 -54 -134 -384 -191 -456 86 236 228 -214 633 323 -343 -28 -651 -25 304 471 -209 -714 -69 531 88 558 330 605 243 -286 132 1013 -172 -732 850 200 -246 -287 -640 284 38 -260 -124 -136 417 -74 557 -374 -286 -179 -194 -37 436 524 -442 472 31 625 -98 -325 365 265 -189 25 46 74 -710 -464 25 107 -166 -675 511 -146 -420 609 424 443 373 230 -379 35 117 204 185 -394 -254 -114 -27 -340 -755 -490 113 -49 219 -718 -147 358 -755 -418 -707 450 16 -240 47 2 405 461 355 144 276 279 473 -705 141 48 104 -104 -73 184 77 24 -428 -453 -275 -723 -198 -339 -765 -808 -169 -220 869 382 -278 -223 -435 -317 -161 -51 -227 374 263 785 -502 252 -202 -653 -105 -664 1 1145 538 699 468 -624 126 39 211 -389 -793 865 495 84 -236 77 -499 371 100 -13 -177 -45 57 -185 339 88 -3 -338 498 556 274 -784 -158 399 -7 510 -126 347 197 -976 -161 -139 -285 -337 654 -49 348 -501 -855 -225 161 -305 183 343 -131 -17 -298 450 690 146 -214 -262 -114 367 -254 607 -522 -17 523 677 -180 357 1042 465 -858 128 911 -506 371 -833 625 -304 369 357 -1135 -570 110 -653 -1 -340 545 -195 -332 252 440 -81 117 179 -195 -424 239 -159 -548 342 129 26 -276 -69 244 225 -299 -390 100 73 326 -488 396 754 383 46 377 -536 -229 818 -630 -464 342 -216 -218 -485 659 -247 -146 -735 353 24 194 649 70 -521 -443 45 533 -486 -61 -16 247 -381 126 289 -54 -23 289 238 512 -401 478 -142 -468 -214 -509 -69 466 -882 -496 306 -126 271 -552 12 -1023 -338 329 507 614 -57 -348 -168 -785 579 516 -369 726 -531 194 -371 -689 185 -465 497 -316 37 -233 45 -259 295 248 78 -31 781 -262 -178 258 -31 -634 -54 -153 -354 108 -482 -122 -454 594 -142 208 153 282 -48 325 20 -1027 125 -509 367 111 -98 -1007 -881 -470 -166 -598 791 223 -23 -391 -102 -91 -225 -55 329 -721 86 489 -515 -92 -157 -454 338 -167 481 188 -113 143 -116 -682 529 145 451 -752 443 380 -12 -856 55 -286 -130 15 -337 -53 16 632 -31 902 -487 -58 461 -638 293 185 -247 -79 627 -226 75 186 486 -833 -549 -497 -131 222 335 -142 568 -8 316 -302 345 -258 443 295 741 -164 -482 348 181 -201 -559 322 -790 -235 415 -64 197 199 274 436 217 -177 -487 -133 -274 207 529 301 -280 88 -38 -230 537 267 141 -461 -1011 -313 417 -88 -23 -137 212 46 693 -53 -86 552 246 268 232 -20 138 265 56 -787 539 -196 -266 -150 -246 -325 -38 375 -106 143 -577 313 -457 271 -255 -199 -519 -526 -85 -421 -129 475 -301 -126 -25 -215 -34 45 412 -290 -108 -46 541 -392 49 315 222 -335 -424 -707 -206 -96 -558 348 22 -118 -209 164 -124 250 -160 411 -645 -421 676 379 675 -303 287 435 404 -97 556 167 -539 952 75 548 -275 -371 376 306 -351 94 -516 -833 454 -406 303 394 145 598 101 111 44 185 140 -345 -14 -200 1110 502 -327 234 -652 55 706 25 516 -188 149 177 -852 -323 785 -302 451 646 -17 393 123 -208 284 173 -405 -165 -564 -186 -14 -363 -747 285 553 -366 -14 -277 -1058 812 118 -511 526 280 583 291 159 550 -88 97 -434 -412 111 61 -653 150 370 -528 -98 720 -344 245 334 33 14 234 118 47 -556 145 -326 576 892 421 -905 412 87 -433 -475 460 -273 -83 17 381 -1093 505 -269 -149 227 153 -934 189 -76 -379 -236 -636 355 605 -296 -212 -579 -308 -420 56 729 409 397 -380 289 -327 -335 307 -46 1030 115 -147 267 -462 251 592 -27 -161 450 -444 173 -237 68 -315 257 213 723 -94 177 -737 -316 94 -593 -42 -314 203 241 -157 261 -275 26 220 208 239 732 -234 -86 -735 348 -495 -264 -171 187 -115 -80 54 -174 -43 -387 -236 -505 384 404 255 129 -230 186 -665 -986 -452 593 124 663 -304 365 636 384 81 452 -132 711 -467 -283 -10 -362 695 291 -300 684 594 -145 588 468 -207 -265 120 507 646 597 -167 -711 -728 578 438 465 -3 84 224 159 22 -387 -589 33 -29 594 -430 -768 -762 -53 631 -131 -289 134 655 481 341 361 -106 2 119 740 -852 -222 170 -56 -69 -151 -384 195 488 -125 229 450 -273 -19 -538 577 681 -54 796 354 -683 202 60 193 270 -220 450 176 779 -53 -981 767 169 -762 -224 -322 373 -203 493 -232 370 -243 -517 210 -55 237 -665 -392 -118 747 120 -664 -1264 729 173 -462 380 327 867 45 -242 348 -508 -182 -380 -192 -538 -626 -445 152 -15 -7 242 302 178 844 93 100 -196 465 571 -1175 375 -441 96 25 -507 -578 -99 1103 -480 -173 -96 -112 395 803 6 163 -127 681 -2 238 -91 451 -65 -355 809 -753 63 -119 -352 788 101 -151 -360 127 44 -59 -289 595 93 -112 -538 -281 325 -305 284 -15 124 96 -170 -111 -48 297 1013 341 -539 900 -76 -327 62 9 99 7 32 491 634 36 630 342 496 161 89 309 -367 6 -509 359 113 234 -122 -257 389 -214 -94 10 147 23 -365 -403 399 -102 -98 -409 351 208 -223 -687 774 -202 -498 -207 -456 -46 -242 -432 297 -347 -716 152 -267 -469 -655 -290 -252 -146 -164 485 415 132 186 -219 -553 240 546 -250 -246 -315 -569 225 -446 527 703 82 -26 -349 376 0 -644 -360 213 -205 201 143 556 -81 425 430 495 -116 163 1020 -82 -220 26 -527 -342 -150 -123 421 -387 -75 67 -118 287 850 -427 -298 -195 -219 -187 161 642 972 -16 -836 633 61 -151 409 -46 -95 -398 357 381 -327 -225 532 -280 -218 -330 -85 325 21 452 268 -830 -4 -7 -715 286 13 -187 205 424 312 -253 -43 987 -542 12 60 637 232 95 -107 450 -11 -16 80 268 54 140 288 -318 -90 2 243 260 -151 -420 -140 -178 318 207 37 -422 -535 84 292 133 -128 234 -814 417 625 111 94 -71 390 -393 -282 161 -565 176 210 49 -203 676 -205 39 272 4 458 0 115 39 249 -309 352 414 -446 -582 -475 -313 259 41 737 575 -617 -123 -122 654 362 371 -371 804 -443 -25 -380 -304 115 -369 296 201 -35 240 475 431 -449 314 370 -189 -163 481 221 44 622 391 687 -127 397 -848 -281 686 -398 -61 -85 216 426 635 -60 88 329 504 -92 538 -541 127 -600 -213 -304 692 659 363 98 -803 -680 80 244 174 -259 -292 212 946 318 -56 -75 184 101 -591 663 220 209 -175 455 359 -330 434 -272 -745 374 -360 -252 -402 -23 -171 34 227 692 174 215 217 284 315 129 -458 -396 153 -82 -185 -232 -280 408 274 -478 114 -12 -168 449 94 -18 -335 381 79 148 -226 585 -1255 -545 -695 -563 -391 -168 -138 98 580 200 3 -58 145 295 -263 752 -10 331 -962 48 -209 555 434 121 274 -77 -378 415 -479 -221 -502 -356 -112 334 -392 317 -768 -388 -344 287 517 -902 81 639 -27 660 448 70 -547 -215 620 -353 -401 -200 450 39 -595 -269 290 516 609 175 193 -402 -275 -538 -13 164 26 -336 216 313 488 -855 -991 -419 273 417 270 28 85 -153 -271 -357 1267 -89 269 213 308 -26 373 765 -244 -174 -389 -156 -470 119 209 477 544 -155 87 -265 27 -6 195 -28 -467 404 0 -542 -689 300 -720 211 592 234 312 238 -181 96 -779 247 249 11 431 -18 -670 563 76 -248 -262 -159 96 -524 53 -82 272 -154 259 -358 88 -126 466 155 409 -146 -239 -64 -421 -101 472 -420 -167 46 628 860 -227 -240 93 -225 -785 240 198 118 170 65 -248 213 -11 122 -418 23 3 -346 -361 -183 31 -255 -426 84 -471 87 -345 -82 397 -882 -478 -194 -63 -315 -377 -302 -413 57 -289 -56 73 279 -281 -166 159 -904 16 -311 352 -129 -307 410 -273 -361 189 -788 -62 335 -482 348 -110 -226 -715 546 566 -134 149 -705 27 95 -312 -251 -115 -318 -608 306 325 246 273 347 -137 -1144 0 -214 -409 196 -447 -478 938 -201 64 281 242 -52 226 -50 -240 -117 262 255 181 -543 -84 162 -154 183 -5 469 -854 70 418 300 -214 -145 -147 180 268 -215 476 185 -849 -142 -67 -321 36 20 -38 -103 154 -244 162 -706 29 -222 -136 168 -247 -1273 -558 -101 -167 -191 -224 262 17 -362 -351 326 40 135 -32 99 -160 -385 -392 -321 671 188 23 -23 -649 320 -630 392 -236 -549 561 -432 -89 -15 -588 177 -492 -102 -503 626 27 551 -182 142 199 -2 -98 415 99 44 363 -1078 -394 227 -172 -158 -576 -145 514 -165 -342 -125 399 -241 -676 42 -119 87 -680 -412 -81 103 643 543 433 344 445 299 237 -157 -175 476 -507 -209 -72 61 -231 -139 -342 -326 -146 1288 -496 997 -449 58 -17 267 -164 -468 -200 -125 -598 7 77 -620 -541 322 -411 -293 -194 -219 199 112 855 -191 107 -258 364 -612 -278 -51 1069 864 788 -53 -640 254 442 -273 810 796 -714 -188 -93 -125 -72 69 -72 994 -178 -477 410 368 -415 -344 -349 -802 -502 132 -541 -93 -147 -241 242 89 476 156 -238 601 101 222 109 -126 -314 501 -332 -126 346 348 6 840 -76 920 577 69 -150 433 -652 264 282 687 562 88 195 -390 166 -301 -493 697 710 -1 110 893 -537 608 -150 272 29 611 460 -47 453 324 570 -380 339 22 149 -633 808 -17 175 -618 -50 126 44 -446 162 -192 306 -436 491 -420 -413 235 218 138 -215 -136 -398 481 -658 -485 -454 231 -633 270 -662 -679 117 205 -104 506 -193 -196 -109 500 -28 781 538 459 385 471 156 -922 62 -64 -414 -711 28 -441 7 -376 107 -346 110 -23 -143 -88 56 -1079 -755 12 4 152 158 -411 528 300 79 -115 -248 -236 153 92 336 48 -186 467 -605 -534 209 -182 -582 -563 -11 484 560 -15 -116 -315 810 -38 -190 308 447 -33 504 -450 178 240 198 240 14 233 -826 -312 368 -386 -366 773 39 83 102 714 -66 -336 126 596 -743 -98 -147 50 238 165 -579 -112 -62 -5 382 -171 -223 -43 2 313 -654 -584 -65 381 -47 74 746 81 98 -7 399 151 -132 314 183 -196 346 841 -479 -440 -39 -120 84 41 84 437 538 -832 159 -5 241 9 150 -29 -246 -102 325 10 -79 501 395 -346 -316 -29 182 356 -681 544 -1 108 390 108 53 408 449 -494 -614 -380 99 -84 -37 -223 -384 218 -23 90 250 639 832 -239 532 35 129 477 -212 -61 426 278 689 217 63 -71 214 -678 552 115 -232 53 164 -503 384 -864 573 -60 127 -144 -250 391 -425 -44 268 -465 237 -324 353 -193 500 -1 -417 394 538 387 -620 -419 362 137 -120 -26 69 -852 -436 -497 358 -152 -829 -92 -120 -231 -584 -383 135 -202 250 546 -105 -642 -369 70 268 -118 -11 73 453 324 -100 -255 -14 -225 -440 367 101 -421 151 -379 -356 -689 -498 -188 61 -65 159 40 -200 484 -437 -465 784 112 73 1043 -380 653 -59 -86 -400 -80 285 39 -188 148 536 7 -232 -169 162 -267 569 -170 421 -104 301 -484 -144 -388 -278 -30 -457 822 640 309 8 -245 -718 358 -425 -41 -252 12 622 -84 -55 379 -224 -741 -276 -145 -345 400 442 -431 63 111 -189 -244 179 -222 691 12 -5 69 138 -157 185 316 85 111 -560 -124 40 -142 463 135 -74 -279 -142 -131 671 -424 362 -186 652 347 -398 150 -521 270 -45 -384 -53 178 977 330 120 8 -848 -612 -954 -472 348 462 139 -144 264 966 89 506 507 -320 21 -350 182 -148 -396 287 -25 -159 319 208 488 728 -446 195 -755 349 767 -432 484 325 157 -889 -391 -172 -37 46 340 30 -52 -342 -320 -116 898 -173 -81 419 359 237 50 677 -272 516 633 100 -236 -206 148 -818 503 -332 -538 165 66 -329 514 -431 -212 -686 673 245 -603 195 -186 -322 -95 -771 71 -62 586 -315 -564 -375 -183 327 840 233 166 -492 -547 -429 258 444 -61 -551 249 -32 -281 -644 -701 650 -219 89 203 320 849 -32 512 -361 -552 10 -837 -646 -290 240 -104 -660 12 -270 -214 -232 -98 289 250 20 -340 -587 758 545 -691 161 128 55 132 -164 546 154 378 56 90 -145 473 -713 591 -113 57 -203 -743 -399 203 -137 175 -353 -693 -103 -216 -281 581 -738 93 -89 478 32 147 61 71 -36 -46 320 911 -397 35 -447 789 677 104 624 87 -508 718 -635 -470 482 401 233 -144 -245 -500 429 229 881 155 257 -167 -211 187 -304 375 385 -467 271 90 121 -109 413 57 274 128 -267 -406 689 663 4 432 466 590 424 -49 282 -145 98 -421 -646 -361 -660 186 328 183 -310 18 -546 111 242 782 -417 -25 8 909 71 198 -622 -87 916 581 256 -123 -337 46 -271 927 -230 -197 361 125 -388 -520 -324 577 -234 -11 373 643 372 151 -293 -365 73 -51 118 -753 -557 300 608 42 -543 265 -312 -121 -74 345 398 212 -366 405 -214 -541 411 734 -400 -139 -291 -212 510 328 73 126 -282 -251 -279 243 223 -136 348 -328 824 -386 -230 -90 334 129 -364 262 374 -459 -873 246 -434 365 761 550 118 366 -34 -386 -87 -146 85 -473 -363 70 10 22 377 -634 236 -57 -8 428 98 355 577 -23 -715 -238 -167 147 -322 41 119 -796 577 -219 -510 -326 323 1292 -829 -303 473 -293 -7 -124 24 98 -375 -380 -630 59 998 455 -41 570 266 -166 -256 57 -369 -9 223 -490 -461 -80 -339 -98 132 152 250 60 169 -64 9 -15 -34 -177 157 357 513 654 335 -292 -552 -610 -142 64 459 63 -25 -469 281 688 -176 886 293 -324 303 89 95 -478 149 316 -451 250 495 122 -247 -116 245 244 -21 -270 -242 -33 -503 128 790 -117 -44 100 265 -121 240 -327 -494 -255 227 -271 -287 150 -789 -219 -922 -257 688 -643 491 -249 -214 -110 745 -282 36 -193 -131 330 164 17 -281 89 -132 -54 73 -192 -521 199 -701 297 -248 -353 376 -261 85 -353 141 146 -119 -151 -615 479 -279 -38 -146 69 -137 -142 -139 43 644 -408 390 42 197 -322 351 323 -745 -700 715 -211 -142 -611 -9 -31 -207 558 -80 320 47 54 -177 -228 574 419 482 -210 -184 31 -129 207 591 -191 -133 -620 513 97 81 -304 21 -142 -286 264 538 459 -117 1209 -319 -5 -480 -116 122 -196 -53 -442 -171 -493 -221 -825 -282 -200 -72 516 -476 -341 346 -354 -166 -642 -1205 804 268 807 -89 -591 190 -359 65 178 221 -385 37 168 510 -140 800 237 115 -235 107 193 -372 294 90 -92 -293 -127 219 691 44 -154 319 409 259 -68 -961 13 -48 -415 17 -404 -81 480 -293 -947 408 -86 15 -664 -750 -167 -196 24 -145 147 -153 121 -174 223 201 -642 -2 -185 -32 778 -225 -94 105 -863 492 220 -39 345 1047 -267 519 633 -314 171 -567 129 -226 217 -147 522 438 627 -16 -126 -138 -196 -9 -432 -110 326 335 146 -563 606 719 387 -159 199 -40 -611 418 365 266 266 -2 -448 564 -177 -100 222 -660 -52 267 -134 -968 84 322 -533 965 98 1 204 405 45 -33 178 -478 806 -599 -71 -342 61 -46 368 -1 -55 809 -386 32 -188 348 30 483 -302 176 259 -31 116 -611 151 -115 801 -366 -590 845 758 -138 -757 -272 92 204 453 456 235 -47 507 586 185 -118 303 103 20 -3 439 618 378 165 -71 -603 -104 219 -347 108 -314 143 -1082 185 341 -8 231 -371 17 -195 69 42 49 -282 -153 -756 -131 -960 131 764 -132 -155 -10 170 293 -256 -111 222 166 -483 238 658 -748 -149 -108 -433 -484 712 49 152 399 -517 459 -201 444 -13 586 240 -63 385 -225 232 -528 6 764 339 -357 512 -172 185 -104 237 -170 602 -152 -271 -138 -556 253 504 581 182 -36 536 518 -254 -450 -195 13 507 433 111 471 -105 -77 -835 -143 -98 483 -1 -174 18 -105 -764 -265 2 -41 -290 -174 247 -622 -106 -171 -82 23 322 -1042 -127 -438 -648 47 80 -223 -100 -338 580 642 416 -419 301 126 78 -31 -153 -244 -247 -342 950 286 -253 -273 243 704 618 -358 -483 -258 152 -157 -253 788 -484 247 -84 -176 796 -520 131 -53 -329 -182 71 1020 208 -38 -551 50 330 1106 -667 -543 -659 -620 484 -7 -324 15 -9 -58 448 399 -111 458 405 -93 -232 -157 -317 -835 452 590 -970 -174 -372 -151 126 470 252 264 435 130 415 319 -229 316 -165 461 488 -597 227 -366 -241 -179 274 272 -31 -793 181 402 -1027 -210 -247 133 -63 372 -183 -337 -806 -761 -34 277 -423 284 -156 284 512 212 -387 429 141 15 117 289 446 -567 522 142 520 -16 354 337 497 -95 568 -202 -411 -297 -550 573 391 -788 -83 151 81 -197 -226 315 -82 -338 102 -288 -55 354 -103 1017 -547 -443 599 125 -64 384 -18 -378 560 47 81 30 5 -280 -405 -659 388 -3 -131 -558 -526 -174 181 -32 -75 -362 323 69 509 268 -392 -259 -30 437 -37 3 579 329 292 -642 -96 775 286 468 701 362 -757 135 -36 -333 350 -301 529 154 -187 -271 736 -104 165 -32 -389 -105 -43 -688 -259 -320 85 30 -468 -274 23 -266 -657 320 23 -137 -249 134 -134 1 461 617 641 -436 -2 -533 -463 -511 -121 -197 -369 -22 145 -228 -303 293 -91 149 -418 183 339 -428 -483 -144 281 286 460 -331 -821 -401 44 160 -558 34 -116 143 -353 -73 -195 93 47 148 84 373 -406 1308 564 -555 223 -154 -273 455 -927 -300 147 -698 392 -183 -7 641 44 355 548 -223 -205 562 304 591 948 -326 -71 136 -497 -376 -608 -64 65 620 1029 -56 -110 109 209 -21 576 506 -250 -963 16 593 602 -144 -180 -2 -261 -358 -289 706 636 142 350 -164 -238 220 185 -507 474 -847 -192 468 558 1160 -139 -104 209 59 -443 -74 -114 339 -108 62 -48 -123 496 -181 183 528 -84 386 -172 154 -577 436 516 -47 -662 -112 -30 486 -866 128 31 -564 268 -765 227 417 -390 -406 -326 -205 165 278 -197 183 -386 -17 -718 598 -495 -414 650 412 -445 375 1163 119 -405 -222 672 -263 -302 1047 -685 -299 -645 -327 -226 205 -619 259 -190 589 -258 22 -778 -797 217 859 -688 -94 -33 -16 226 263 276 -1060 -581 905 475 -666 -202 113 -344 -161 -647 -422 859 33 -80 255 -334 89 0 304 -417 -56 482 158 -394 -772 211 150 -175 -396 -66 108 237 129 175 -226 131 -8 -137 22 980 -210 -127 16 -8 -50 174 -368 234 344 -235 854 -607 196 102 96 -355 -553 116 -751 404 345 28 301 127 35 -26 -233 -87 -6 -181 -28 -529 169 -53 -912 -93 -373 -73 682 -325 26 -432 -123 276 156 34 382 383 836 -754 -668 -482 -269 351 44 -211 -169 -443 382 93 -55 -657 -232 -623 -227 248 -404 258 -338 730 -58 -172 276 291 -385 -481 -498 284 -228 -233 136 -339 91 151 -230 -373 468 -622 61 645 -200 -483 205 34 -317 177 -56 567 224 -387 306 142 -84 -375 294 42 -337 -79 58 405 687 521 -180 435 -483 -94 230 -122 -241 69 595 194 -323 559 -166 21 127 34 -347 -146 -127 284 -709 317 560 -412 22 -234 -503 535 125 614 612 453 -2 359 162 -88 285 -214 -72 270 401 113 -310 126 780 22 346 -483 159 230 -258 -21 -43 257 31 -549 297 919 -545 -413 -271 -417 -385 64 872 459 -76 73 325 222 -154 -430 -382 744 310 161 283 -332 -136 15 -535 -307 114 -200 -648 -333 80 -94 574 671 -286 323 -73 -314 329 384 -707 -569 482 315 396 364 -320 -320 -291 239 367 -650 -663 164 -380 141 -418 -326 -415 99 258 -275 -218 -162 147 -36 67 -181 -44 -65 -38 72 -526 310 530 37 -631 478 -137 46 74 789 -380 96 -142 275 349 365 96 209 206 218 245 -146 902 171 -1039 37 115 -375 -16 -17 -236 112 -625 575 -677 -665 132 -750 320 285 319 -660 180 -321 335 336 -589 -307 -631 653 494 -483 1 -1173 267 185 -379 106 -199 -326 -63 56 477 115 -187 275 172 -3 237 454 16 428 3 -207 -481 -431 1064 -729 89 95 -357 -394 453 -329 66 -6 -291 43 78 88 353 -86 205 -664 170 -325 -7 -431 554 -277 830 -543 -258 293 774 -40 -207 -121 -688 -668 1151 -554 -209 266 217 -38 6 611 902 44 -448 -687 -138 509 159 -103 260 113 28 248 219 -4 -301 177 -461 170 -110 -558 911 -149 377 -295 80 449 -518 38 541 -276 231 -47 -215 -220 72 -43 -210 207 -77 94 359 70 -102 -435 -169 -936 -517 38 100 381 35 -745 130 224 -454 90 -543 -513 -19 205 281 120 -129 176 167 -298 48 289 393 -361 37 -211 260 369 -227 83 42 91 215 121 -11 373 -1130 -910 -428 -189 -190 103 -183 -361 -226 -295 75 290 191 266 223 -42 -694 -554 -298 218 116 107 453 -191 -59 155 -61 -264 -665 5 221 -712 39 210 257 255 -198 194 340 285 -189 158 70 -207 -294 246 -478 379 -493 -75 -9 -156 419 -133 41 -277 -676 176 -213 422 353 -368 -660 -59 315 -165 670 -83 -248 126 2 388 -107 -329 155 20 168 -83 675 -476 -416 -393 492 -580 -210 -674 283 -169 -560 422 -165 -395 146 -30 33 238 -476 785 726 -10 -861 424 -233 393 -71 -301 -239 -873 -379 524 734 405 -354 59 218 -18 -1039 -105 -217 170 -565 213 -88 953 639 -391 -464 -48 34 354 -297 103 -103 -7 236 -687 49 -126 -49 290 -902 -445 -521 613 568 128 -228 264 -442 -645 370 -226 -434 18 469 186 1 -937 81 516 52 -273 -15 428 -357 -682 -154 464 966 -202 171 -339 -96 -476 -405 -18 631 -47 -37 -14 -371 742 684 387 -146 82 -720 167 488 106 -177 -385 -196 512 -137 -49 604 -451 -898 -249 -63 -63 529 -167 90 33 0 -383 347 431 -652 -256 -349 -216 -607 1042 154 -50 649 15 26 668 -324 -450 175 -250 254 -483 -758 793 445 201 96 -141 285 -323 -298 -139 46 -223 -445 35 -227 -98 -42 34 -408 -410 232 240 -733 328 553 -46 115 -383 734 -546 574 -48 275 190 61 523 -231 303 -3 -126 295 45 -137 -250 383 -204 -450 -173 570 259 -570 -328 -410 669 -623 364 525 8 276 -128 23 15 -506 526 166 612 66 -272 419 -396 -344 237 348 682 165 -276 172 96 -321 207 681 -237 391 763 980 -310 -575 28 191 -113 382 -36 -201 257 -222 -646 92 292 711 14 -97 665 -115 -394 582 -199 -118 833 -455 552 -462 9 194 460 -344 -18 35 441 -431 228 38 -872 -502 -74 230 157 -448 311 162 464 -6 -584 301 -476 25 -593 423 404 -119 -326 130 -370 441 -644 -597 318 32 309 69 -162 -256 -635 -327 72 405 68 -330 245 32 325 40 197 -382 740 311 -369 -232 -542 -392 -162 -178 -346 -68 240 -574 424 672 141 236 -542 -152 -177 -130 120 -435 44 -935 694 -649 366 -155 266 -326 246 -115 10 -707 -774 546 414 -131 165 123 -1013 -67 -752 388 -599 -487 85 644 337 810 -520 397 -201 32 -379 132 -164 280 56 -56 254 -709 13 -819 -159 33 85 -255 528 59 76 -225 884 -32 200 -134 449 108 -556 335 -340 83 292 470 142 -155 308 -96 143 -178 115 504 679 203 583 -329 72 511 -59 195 -149 -273 -120 52 -76 56 954 -408 -135 -604 978 467 -92 -160 33 -279 118 -362 -193 441 -374 188 -576 47 409 -267 397 686 374 996 -201 33 124 -792 86 -409 -329 85 57 438 -240 -451 137 -396 189 322 186 1 208 -572 212 598 -357 87 -282 -143 -218 -134 325 -1034 -577 311 37 -627 160 100 -267 974 16 324 326 -13 172 -135 -465 -296 304 704 -467 745 257 87 237 -522 50 -166 1 647 -115 -800 -735 504 45 -507 211 31 -107 -205 -428 -159 -152 516 184 -264 679 524 -152 258 -95 -210 294 -24 54 -472 224 371 -89 34 1056 -26 -136 -22 272 53 -290 540 -269 563 -615 -261 -418 194 -156 -377 -201 -135 524 68 519 409 524 -709 -703 -388 -514 -557 -419 -563 -892 567 -457 150 83 143 -885 319 703 410 71 37 825 303 242 248 -427 341 -402 313 223 -357 -357 537 -39 -490 284 -266 231 -88 357 325 -58 245 -357 -771 406 -188 -338 569 649 -242 689 271 -259 -86 73 -28 -172 -69 -87 465 496 -59 126 192 175 318 9 124 243 -232 186 -378 -216 -601 -271 -16 -99 343 471 -313 -48 490 -310 -488 -36 528 -381 -57 -601 -443 -119 -719 -451 -178 -67 -270 657 71 264 295 647 -16 -885 -482 -571 50 628 -591 16 209 -140 491 -103 356 273 -443 -848 146 -557 55 -337 200 -86 -119 -108 136 -168 255 -508 -328 -55 -178 -430 -274 -264 281 329 -51 -185 70 -534 175 -54 -902 -193 750 243 -235 -404 -536 147 47 -52 -58 155 213 134 -464 -295 203 573 403 -130 -403 620 383 -232 587 459 -194 -62 155 -44 -284 767 -364 -369 -538 -71 -344 -238 34 -430 47 -479 -253 -198 -69 803 520 -1080 805 135 -108 -394 702 -272 -47 -657 -556 -841 -367 -219 68 525 492 264 -13 555 55 -310 328 -184 754 735 -218 392 445 256 484 -66 -443 338 48 -597 45 -186 753 -1057 584 6 399 156 -453 633 -278 619 -333 -947 -134 -580 103 261 -530 494 -96 -363 327 494 24 -496 536 212 -434 -214 -44 469 -445 137 832 740 -322 539 -189 159 347 306 525 429 340 -41 -393 -10 546 49 -113 -331 -471 200 -432 90 -13 702 107 -495 218 35 -181 158 -107 778 370 199 -495 396 582 -303 -316 -430 -266 226 -167 -409 596 66 -189 -7 -105 86 119 -855 374 -146 -296 224 326 107 58 -499 -589 318 86 283 -207 207 925 -422 -457 -116 716 886 -134 598 -125 -67 -319 -96 -943 129 -45 -695 43 -428 -185 -422 269 -655 -235 177 233 -239 -176 197 738 -227 176 158 -190 436 435 17 -407 344 108 474 -864 -254 -385 159 91 -6 312 -361 -326 -186 234 -804 354 -364 124 396 245 471 -121 -338 392 -293 80 -435 558 -562 -173 -265 695 395 -258 507 -182 -203 -20 -215 67 -142 -447 656 -293 -228 419 59 674 -23 223 472 250 -614 -670 30 -105 223 -181 -433 -124 -715 -12 -467 93 1121 -626 756 -375 449 -399 450 -354 -484 548 114 431 -216 -193 105 67 -11 96 225 -363 306 -332 222 -398 -242 -49 434 273 516 519 -10 845 421 196 273 -225 758 109 -121 -25 24 -33 -50 399 -275 106 390 198 294 -80 -132 177 -495 -251 311 -2 -214 -464 37 128 -171 118 537 160 268 101 764 -313 385 -295 -130 222 28 -663 470 152 -479 35 110 326 678 -201 -388 -281 -94 -54 -836 135 -501 -39 311 -390 -107 -611 -274 -415 313 -725 -503 113 -537 416 111 37 178 -465 201 390 -178 -665 -254 -527 218 222 666 -329 -523 -644 -490 702 73 -150 -374 158 -438 -133 504 103 -517 -362 160 -142 44 366 115 -76 -379 -99 -3 281 -66 -438 823 -269 881 12 -281 -121 -226 413 -384 -302 -693 -152 143 -135 -446 -678 371 27 256 -402 -332 -216 54 -685 437 57 -244 -236 -436 339 -194 -400 -272 179 -448 67 356 -237 -204 478 872 104 -282 -124 245 285 -38 590 478 -41 6 -56 196 -458 -297 -240 -24 -136 -234 -458 -497 -165 -528 259 487 403 972 126 -110 -759 -497 -11 62 -429 -462 293 -270 -422 -84 -126 183 458 -367 229 410 -161 67 -168 74 354 937 487 -604 -7 -346 -438 512 -329 -691 36 -478 -519 -599 -263 102 -836 -130 -220 -230 -349 -664 -396 -554 640 216 793 -295 -88 -118 -84 -143 163 19 -504 640 113 161 294 704 -91 -57 -387 -405 -581 -577 -243 -410 -292 -369 68 1092 -37 157 -81 213 400 -212 -291 206 331 -210 -455 219 -16 -252 612 228 -306 463 239 20 288 748 -382 -288 26 84 -178 -112 -517 168 52 -55 501 181 535 278 -628 485 139 -567 123 -373 354 251 -230 542 330 997 624 -31 -362 -385 -74 289 -222 -1 370 764 -503 -255 -165 -437 -689 256 188 -85 -472 254 -444 -51 -7 -627 135 -463 400 1052 -149 -760 -436 900 131 89 518 193 -539 702 679 464 328 142 -716 315 -151 27 -198 -27 -825 -525 415 200 -160 36 -631 722 276 433 -591 62 244 -437 107 -938 -47 -421 194 663 98 148 -62 67 -410 114 -104 -193 231 -214 653 319 -588 -82 98 234 148 378 -36 704 250 405 384 -134 69 -882 71 -706 90 556 255 157 -173 -415 118 -13 -264 -469 170 -423 -55 -907 173 297 423 -566 -671 -243 482 -75 -73 410 -94 366 -150 -12 410 99 319 330 -124 608 1125 397 -214 342 95 -1136 -649 52 360 219 -723 93 -360 216 -506 162 456 215 -175 196 -140 -85 749 888 -406 625 746 -157 63 -217 168 -184 74 -2 -158 -413 -79 385 -47 -174 50 -308 -903 458 727 -56 224 -312 -514 -419 63 572 269 534 931 -221 199 -237 -192 -202 -615 327 406 457 -716 204 -681 -477 693 -277 -50 -120 55 124 -222 -158 -210 391 156 286 -95 816 -14 212 192 -112 377 -130 -456 -275 399 -342 362 244 -284 452 -1016 -308 -329 -34 -405 -35 155 137 -107 -158 14 304 -747 384 -45 621 -577 -586 -561 -751 -166 87 -2 -9 364 -127 -624 7 276 217 -614 767 408 618 -317 -626 175 -409 469 -88 -48 64 338 322 -114 -149 653 230 62 51 -972 -649 -741 -687 86 689 -401 -164 -520 -341 305 548 84 -120 932 145 -275 -361 605 117 167 -356 -445 -530 461 62 245 535 -56 233 -208 -172 -388 -243 -14 -278 410 -382 238 -540 139 201 -184 357 -380 604 -45 -89 587 -342 -703 -274 504 34 43 -883 -317 972 -828 -837 -765 -269 -461 -209 376 -512 -405 -123 -379 95 -504 269 607 445 71 -216 -121 -554 -121 -69 229 -6 888 -859 115 -343 76 15 81 -842 500 -391 -152 789 -523 -340 590 513 -257 366 -4 -430 -280 -803 67 -61 48 -1108 371 -419 50 94 -523 -365 -86 -14 307 684 374 148 -96 442 781 -420 -127 60 -32 85 -625 381 -208 143 35 148 -117 -403 524 -232 -505 -91 361 -22 -100 96 404 -28 -347 439 163 -384 -183 -684 539 430 55 -773 89 302 -559 256 -7 -90 319 166 704 -235 -165 138 -122 389 304 478 -307 -66 356 -116 -416 -252 -1128 710 -197 -377 -375 -135 -90 383 165 -213 -354 -66 77 -154 -317 34 -594 485 -121 -189 911 -169 206 142 -888 -527 76 116 -251 199 -269 222 -172 -127 -831 517 71 625 -347 427 687 45 -110 -368 36 -280 224 -101 42 -159 9 -184 -97 -102 -221 -393 -553 66 40 573 -79 57 955 -73 432 99 -134 -246 -183 -116 25 66 -762 -859 -366 238 -116 188 -214 558 -278 -248 -787 189 506 790 -88 -422 714 -402 214 524 -668 439 410 275 646 182 51 504 -190 -717 -291 203 698 -493 -675 457 286 -110 24 -56 -107 -7 -672 -252 -181 -466 287 23 529 -157 -90 1 -677 -226 62 517 -605 -83 -602 -410 605 -65 -109 -489 -310 534 31 333 -449 -716 205 287 183 138 154 -85 57 -659 -55 382 332 358 27 195 -258 -17 486 131 1300 381 -529 -162 -359 38 -168 -94 -245 -780 -621 -25 28 -545 -70 625 -139 674 -142 515 -552 -26 138 55 245 -165 568 -60 -311 369 -460 -1432 551 -651 710 16 -301 24 195 -275 -485 305 75 224 -62 -461 -97 -677 321 -12 287 222 265 -41 -91 -438 244 -786 -480 49 -108 164 248 120 49 1025 722 232 1114 395 -157 -298 -501 -442 164 -210 582 -293 86 -97 678 -278 314 660 -135 -448 -119 -313 203 402 160 -216 60 413 -726 -573 -251 -214 -216 538 789 -409 -313 -181 194 -195 245 -163 47 16 -331 150 -179 -731 -818 374 384 -20 19 157 6 346 373 -3 490 802 -455 -372 197 -371 68 -541 50 -28 7 -35 43 -356 140 -105 813 281 173 660 238 477 154 487 -120 -538 258 -276 -528 -106 496 -306 466 32 336 83 313 -223 -738 445 -98 -159 577 -53 593 -521 207 4 47 0 35 17 -3 -177 74 -382 -128 19 -10 65 -69 -94 308 251 426 -78 -272 -183 123 14 -1170 -219 -209 -277 -625 802 173 849 -576 220 -123 28 485 560 -375 -450 710 -295 -807 603 -491 3 374 518 -54 125 -122 -48 1030 -375 -27 -254 -375 -12 512 -389 -237 759 191 257 260 78 -26 -155 -149 691 742 563 86 640 -236 339 -224 492 -428 97 -175 -47 -262 -123 -373 60 315 179 -85 -8 424 785 -43 38 -118 -595 -105 -94 141 24 -273 -337 255 -466 -587 202 555 346 376 -268 -421 14 -477 387 -543 -291 -94 -140 -8 -499 544 752 181 680 -394 534 -119 -192 -462 -285 -950 64 593 85 367 285 412 688 -162 260 204 501 75 539 -144 -57 130 206 545 142 -544 -104 -642 -317 -408 -874 -268 -634 -210 -32 -288 -99 -423 242 148 322 202 -769 63 -242 -543 608 323 -505 730 -499 234 -830 -726 368 309 413 -350 -277 -59 560 -483 -40 -35 -453 -669 63 519 -476 314 -510 278 -75 193 205 -68 -129 811 254 -116 -54 -470 54 485 42 -120 620 -813 125 -187 512 620 -755 68 1263 948 406 -27 -288 30 -161 18 -273 -141 207 -69 -1052 1118 799 92 277 -120 -63 -362 694 -256 277 -537 -409 40 -470 -117 -286 -19 -85 -205 -62 755 140 -2 685 628 -115 -208 -1346 -695 -785 -556 581 -1159 -168 42 256 -225 630 -99 -675 -71 371 -294 654 194 631 -236 48 -230 196 10 484 -152 -1059 408 -119 381 -734 -258 362 -222 -553 -222 -383 -94 -166 -144 34 887 -391 130 204 191 257 -764 647 212 495 600 19 -60 -293 -160 -59 384 -224 -1022 -450 226 29 -1039 196 69 387 -494 -8 -64 -314 201 399 563 -608 128 -290 -407 272 -72 -394 305 -1 -160 160 427 80 264 577 -259 568 -289 -61 300 -798 -527 -40 -25 945 47 40 -3 -669 -205 -169 127 189 136 370 -7 -26 -621 -344 328 -835 10 -323 604 346 -846 222 448 762 78 -5 -687 439 -427 -295 83 159 -710 -315 -40 -271 -29 9 359 -858 32 -531 183 485 -462 333 -165 -1066 -304 351 -153 55 -277 489 -3 210 -268 203 -75 349 254 -205 -99 -231 -506 -150 -376 95 -50 -69 -234 -284 423 181 -94 59 -40 238 367 507 -418 333 -150 -671 30 -376 -601 45 -121 84 234 147 930 73 440 215 -211 -59 -522 -90 220 -194 151 16 12 40 86 -419 -78 -515 154 239 -417 885 402 -271 -378 -386 433 -168 -767 -388 44 89 249 -153 -949 104 123 388 -244 345 548 -510 30 276 -1 -74 244 398 -137 -465 22 198 344 187 90 374 -241 144 -882 -58 -92 61 12 -308 -578 421 -109 632 316 514 -380 504 495 -42 -245 296 -146 169 215 70 -251 -253 -483 -140 271 -158 -378 -188 270 -222 167 -171 177 299 -195 -390 -438 -420 175 307 344 -536 -809 363 -338 154 237 157 44 42 47 -47 161 -796 21 525 -118 -280 32 -40 41 -551 -28 -241 -1067 354 -367 636 117 -138 -161 437 239 421 121 318 -433 -233 -105 286 -920 -343 183 -97 -535 -94 1237 -397 -156 413 19 252 621 1041 -315 -68 10 217 6 -154 256 -531 213 197 432 13 790 -69 491 167 283 255 197 -162 -562 111 200 1031 -442 -42 -520 136 -58 545 -740 -46 128 -139 -478 -111 -488 -20 13 65 368 -385 -993 -794 -390 736 -400 -514 226 34 144 -426 342 -70 98 476 113 -377 -105 -776 50 130 411 84 280 224 356 -376 84 -371 219 813 168 323 433 -478 -46 38 33 261 -187 -200 450 10 573 -163 533 -504 -421 -353 14 -700 38 -134 -776 515 135 -338 -106 244 -579 -561 102 57 -402 127 -692 -252 155 -721 -573 -368 575 -317 440 533 -261 -679 -218 -274 -31 87 -1040 192 760 35 292 -73 -641 441 -166 -197 220 142 228 -423 598 -293 219 -307 -96 -266 491 292 863 -1067 -571 737 433 -28 -470 348 622 331 -387 -464 378 -363 -120 265 387 -135 -180 -342 326 1066 -185 434 852 -494 167 147 -473 153 152 357 -741 277 -150 419 491 255 227 273 -664 520 -102 -181 -28 342 -71 -411 -490 -455 -191 481 236 -317 255 -19 -790 15 396 63 -106 -379 112 -116 228 -386 233 -350 -118 132 248 506 65 246 -101 -650 94 363 -112 -373 -225 -100 -473 -831 143 -295 -32 723 87 -138 315 -23 -642 284 201 -315 421 -145 215 177 280 -109 -443 568 -937 -402 103 -233 -630 173 -35 -1086 296 53 -11 171 186 -150 -310 43 728 130 233 -348 -577 134 -338 145 164 1 424 -420 -135 74 361 -526 -243 328 -886 44 -492 -570 146 215 46 -74 630 -3 351 -256 -423 675 249 187 -217 -550 -688 -253 -4 679 565 399 419 -148 274 -394 234 391 89 312 -635 -215 304 372 -461 379 572 -1129 15 -98 -9 -124 393 -85 400 116 -70 -483 -488 21 -560 405 11 113 646 -249 -261 571 571 167 -113 244 -313 142 16 28 131 408 -174 388 -541 13 51 -45 -884 309 -650 269 93 387 -913 420 -395 -646 -522 -196 246 82 13 -399 635 138 470 241 761 484 74 176 225 281 -80 446 -18 -22 23 -289 419 358 -126 737 393 -187 -530 -144 211 575 224 492 966 -50 730 295 -200 841 218 -113 -464 450 -572 625 -370 363 491 468 335 538 187 -18 164 454 649 255 301 335 341 176 -494 481 -185 -104 -297 -52 -587 -292 -463 738 -86 -522 605 361 -567 -723 253 624 434 -130 43 -11 259 -700 698 -301 437 376 902 72 -698 -231 -277 -137 665 -398 269 21 371 816 291 253 -266 -502 -238 510 14 105 90 433 6 241 423 -28 -950 53 501 717 -686 120 -170 -527 -479 -321 -645 373 575 -404 -354 349 349 22 342 198 730 229 164 -169 -82 -273 -33 -177 494 -35 520 107 -160 472 -312 -557 -84 246 -84 501 -223 231 227 -350 -201 493 -305 -118 -95 -116 -956 24 618 -127 -327 351 -409 -209 -804 -541 -912 100 -272 705 -298 -11 749 -518 -294 404 -255 27 456 -390 43 -549 -4 137 -151 -204 -317 71 146 -276 120 256 -352 228 -232 0 -94 -62 -762 180 -209 -26 380 -1 140 -317 -478 757 -534 203 -432 -12 -582 57 -172 -66 -202 338 -184 -352 -149 106 425 428 255 41 -633 -546 386 -201 -52 -329 -433 -80 413 328 -19 86 143 674 459 194 -118 169 -197 -116 260 892 -432 -97 -435 71 227 15 167 249 -454 896 246 -343 416 446 -78 386 63 322 360 -11 -21 121 -326 317 47 -561 130 1241 -470 -194 211 377 -272 -48 201 489 -164 399 -48 -652 223 732 410 -734 100 582 -18 625 -766 -398 -285 -246 251 -439 -429 368 -107 -629 209 -93 -170 104 174 -87 -509 -48 -101 -236 24 132 -103 154 178 150 454 -550 -364 249 1144 -533 228 -150 154 501 -73 356 474 126 164 7 22 -865 194 -232 -16 37 -5 -299 -38 -308 -331 83 345 573 -25 363 706 -39 -147 120 -368 -125 214 12 19 187 -329 -489 -145 -129 541 29 -94 44 -307 -345 312 494 -986 76 405 -13 944 733 -266 72 -180 -171 361 -141 576 -96 332 759 -428 195 507 260 482 632 -249 123 -179 89 -613 269 479 -918 -4 -549 -47 221 653 229 -11 474 649 336 42 -192 206 155 -385 -9 806 213 332 -254 106 220 156 783 -523 404 -167 -539 -532 434 -176 -772 489 -367 327 123 254 133 110 503 47 91 -246 677 -348 -360 105 -49 -127 -168 314 486 797 202 -10 274 265 64 77 214 474 189 -145 31 585 -366 122 544 570 -111 -176 865 -204 280 541 460 -400 -111 -499 -179 346 -391 507 379 -174 987 659 236 215 527 -482 -559 724 -155 570 176 942 -165 -255 83 618 -765 140 195 300 5 186 188 260 -26 806 329 -50 -119 36 -13 -491 -765 53 40 76 65 429 127 383 -109 -25 441 497 -723 82 -488 -205 -195 77 -401 651 104 -112 -448 -26 -379 144 229 135 272 139 595 537 429 78 -70 314 -208 -367 -577 379 414 -346 490 120 -177 -394 240 227 314 47 -308 964 -207 -200 289 -99 -186 -327 -152 220 409 13 326 -200 -184 -290 -582 -320 -481 -102 269 -25 -8 546 19 20 -1101 -290 -918 892 -87 -519 -1038 442 275 205 82 144 349 172 -188 -243 298 -395 -108 352 -623 436 -271 588 -248 -15 -440 -361 -221 -514 687 334 304 519 417 108 -454 -269 110 188 -364 8 -431 -136 15 -155 -22 -598 -634 429 50 -317 687 207 -189 -144 277 284 49 105 -48 620 -2 -557 173 -140 286 510 566 651 -175 -513 -244 237 -251 -168 -154 135 -39 32 -90 -1150 -364 397 447 529 -40 -338 102 -110 160 -451 273 -113 57 -836 -748 384 -358 213 42 -913 727 -87 -349 -328 193 -412 163 461 224 -94 337 537 278 501 325 -75 -497 23 -652 63 -261 627 -790 -117 5 270 -1068 -395 -204 347 250 51 359 264 189 1035 -435 496 884 105 279 511 -202 -26 120 -214 361 -113 72 -378 110 -135 176 86 -214 654 -397 268 -350 -40 581 -143 -156 110 646 -173 27 -480 -172 -221 251 54 -235 -487 550 -13 98 1 350 150 338 -331 -258 182 557 -370 517 -335 37 235 -254 -547 209 27 -228 -510 454 -176 -87 -555 474 39 144 587 105 -448 -487 107 -611 791 -121 -209 656 -63 566 -296 -228 798 205 692 -144 -14 81 68 -251 451 -440 -156 -377 -1209 379 -3 -354 425 249 570 -227 15 -666 840 -356 -44 1 -128 64 337 -69 321 660 21 -445 -617 76 -357 -567 -42 -217 -551 -332 -452 619 -105 277 123 141 -529 -237 264 324 400 -533 -371 63 -533 -173 -331 -533 402 -127 171 -83 -380 -107 316 346 -278 170 321 145 7 131 -165 -266 -395 -59 65 -44 792 222 105 -758 -147 -526 -430 330 -221 383 -497 565 565 519 67 -143 84 78 829 568 -700 428 -274 -118 -287 -37 466 -54 -83 35 71 -675 213 571 228 -268 -64 786 -572 -987 -9 -140 -754 -175 221 336 323 -5 376 44 364 141 -98 -160 -452 51 186 -169 -724 -355 -29 388 507 -321 164 968 -792 -535 -140 634 -379 264 -729 150 -293 -69 727 -749 151 -241 -299 663 126 59 25 279 -535 593 -648 -864 -106 41 -221 -119 -250 12 120 -99 112 -215 475 -601 151 520 16 -191 102 -395 271 -500 -257 62 -157 150 -365 482 -192 376 -62 463 274 -252 80 159 533 -667 374 -548 52 -414 -157 899 66 494 -49 351 604 61 -408 827 -132 -531 195 107 -823 535 119 -62 487 -803 838 332 -216 362 452 -13 -167 -422 -418 -513 -558 376 -367 -494 686 -11 624 407 -584 532 196 317 255 -314 -404 -391 -530 -303 -54 -474 251 -103 -420 -416 -2 109 -419 473 -480 -262 506 -131 392 106 -687 177 -160 -825 -33 199 -685 -551 -786 216 200 154 -1 -268 490 -753 -85 -471 -322 -606 115 -370 139 -32 -257 309 -404 -114 612 492 6 -63 -94 -462 -675 277 -115 50 -219 -310 512 217 -909 -40 -570 283 -81 -187 -161 -103 833 -474 340 236 240 -181 -416 -433 300 -277 -130 -208 85 165 -694 361 -270 -234 229 -46 -127 819 18 -32 -57 -122 545 -311 -194 -11 470 -419 -310 97 -16 570 114 907 -424 -690 389 677 186 -259 467 837 -578 132 497 -269 374 -11 634 177 -199 457 -471 9 886 341 183 -44 860 316 -445 488 3 307 -81 -371 -766 43 -338 11 116 -385 -66 385 -120 -44 63 377 197 96 -437 43 -257 -296 -447 473 44 460 362 743 -517 111 117 -96 -76 -66 43 237 -214 -169 -102 -206 -540 462 -903 345 363 -327 -531 -112 -294 -1364 127 -313 172 -433 256 -849 513 -105 196 248 38 356 -442 -341 -268 575 -200 -998 -236 -62 -159 274 -835 631 -479 85 -314 126 -399 -678 103 -371 267 -161 623 227 563 199 -169 -286 303 -218 -183 -53 -224 -112 174 -393 143 774 79 166 46 780 284 -195 -201 172 -215 44 -73 307 -568 104 107 664 224 -75 440 -234 87 -587 -501 195 9 -163 54 -585 178 47 94 473 -94 -429 59 93 -202 -80 -365 476 -2 -395 330 -36 305 -127 312 725 1308 43 -160 78 496 -610 -29 308 339 -317 -89 391 312 1070 -91 -746 47 52 -92 249 -38 -486 521 220 337 -139 565 490 -584 -334 205 -826 -240 268 10 -69 -596 254 -142 950 -19 42 -388 -142 -249 682 -643 272 -239 -546 885 836 148 22 -781 -58 195 -248 -336 -366 -896 130 321 5 36 137 -61 -480 -405 452 537 208 -8 -6 -174 174 781 111 -584 326 405 45 30 -6 341 -668 -324 10 142 243 -539 133 294 -587 -234 14 125 -163 -37 144 270 243 1113 -185 -46 -65 156 -723 111 213 -786 -274 296 -213 296 574 220 265 -679 -117 -42 -557 -30 318 488 -477 -48 34 62 -327 140 -378 -391 270 639 191 447 -36 205 111 -745 136 -529 200 -361 494 408 -254 -288 454 -415 317 202 107 -647 -399 962 146 30 -121 -274 -390 -472 406 -181 -1237 94 81 -87 -33 -36 132 381 -463 72 -155 -1 -47 -90 548 366 -1042 -807 -123 -261 458 494 62 -528 317 187 -194 207 397 667 383 39 100 -264 -79 321 -307 -231 -417 255 421 -419 -183 -10 -410 -135 257 -166 -74 -238 -515 55 -373 -116 378 37 679 230 123 -209 -312 266 -517 253 176 -461 90 213 -382 -60 -122 464 362 -232 -366 66 -100 -403 -12 195 -67 254 192 -349 -866 -426 -688 329 -102 -798 -477 428 -603 67 115 -389 389 -911 -149 -697 167 26 -211 -634 180 359 -111 -2 -353 -266 489 -23 -42 -335 278 -801 269 -402 352 602 416 76 1015 -58 139 928 -202 534 670 303 -9 -44 -135 46 -164 -119 278 -440 -518 411 -224 174 407 -608 -174 -229 -338 -182 -78 -91 -144 827 -48 535 750 -569 -252 -497 375 9 254 -708 164 200 -346 -30 104 622 324 -730 -367 190 -235 -362 -644 -152 145 -41 238 -373 -638 -283 336 -425 -608 496 459 346 -74 -638 -683 147 724 -164 -15 -422 296 -585 -200 353 725 -240 -137 323 -111 -308 -287 -6 22 -199 519 -413 123 22 -288 -640 299 -339 471 61 57 -287 -743 -269 302 -244 -120 380 180 -216 632 403 -63 -538 -329 546 -137 -400 -49 197 193 242 -10 306 -69 429 -385 615 159 -269 -14 268 -10 652 -271 -493 487 -104 287 972 -159 -91 -700 -482 -194 286 -31 258 634 571 -376 365 39 647 378 407 -361 1152 142 92 -913 69 480 443 72 400 -35 -140 -1039 228 78 -472 65 -400 -459 -87 -14 -253 110 416 -52 22 -47 297 152 28 8 491 510 935 -17 138 462 284 -559 -749 -742 -253 -17 -403 323 -146 489 -503 -734 -15 443 135 209 -676 5 307 612 -88 1269 595 -61 -86 -69 -407 279 -100 -199 -419 535 -149 -38 442 -456 160 39 -356 -427 500 9 -463 253 137 205 622 7 -603 -372 122 98 440 572 287 -141 10 36 -6 8 -3 -40 4 13 -4 35 3 -30 2 -21 -11 38 6 2 16 -36 -17 14 -9 26 27 -23 -2 -13 -31 24 18 -1 25 -17 -33 9 -10 7 40 -5 -8 -2 -38 3 27 -5 24 9 -37 -1 -7 -11 39 11 -10 10 -31 -22 25 -3 17 26 -27 -13 -2 -26 23 30 -8 15 -13 -39 11 2 2 40 -8 -21 2 -29 -3 35 -1 13 9 -40 -7 7 -11 36 18 -21 4 -21 -28 28 10 5 26 -24 -23 7 -16 16 38 -12 0 -4 -39 8 19 -4 34 0 -32 2 -14 -7 41 5 -1 12 -37 -16 22 -7 24 24 -30 -5 -8 -26 26 25 -5 20 -18 -34 12 -5 7 40 -10 -15 2 -35 2 33 -3 18 6 -41 -5 2 -12 37 14 -18 8 -24 -25 29 4 10 28 -28 -21 4 -20 19 35 -13 5 -7 -42 10 15 -2 37 -3 -32 5 -19 -6 40 2 1 11 -39 -14 20 -8 25 25 -27 -6 -10 -31 26 21 -4 22 -17 -35 10 -8 5 43 -7 -12 2 -36 -1 31 -2 20 10 -40 -1 -1 -14 36 17 -16 9 -26 -28 24 5 9 32 -23 -21 4 -25 15 37 -9 9 -4 -42 5 13 -5 36 5 -31 4 -21 -14 38 7 0 18 -34 -20 15 -10 23 31 -22 -4 -6 -35 22 22 -5 26 -10 -38 6 -6 1 43 -1 -13 7 -36 -10 30 -3 18 19 -35 -10 0 -21 32 24 -15 12 -20 -36 19 9 4 36 -15 -27 4 -25 4 41 -3 4 7 -42 -5 15 -8 32 18 -29 0 -15 -24 32 16 -2 23 -25 -31 14 -12 12 42 -13 -8 3 -37 5 30 -4 25 5 -41 0 -3 -12 40 14 -17 10 -30 -26 27 3 11 32 -26 -20 5 -24 18 37 -9 9 -4 -45 5 13 -4 38 4 -29 4 -21 -14 38 7 0 20 -36 -23 15 -11 21 33 -24 -6 -5 -37 18 25 -6 24 -7 -41 5 -5 -4 43 3 -17 7 -34 -16 31 0 12 25 -33 -15 4 -23 26 32 -17 9 -11 -39 16 13 0 37 -5 -31 4 -24 -8 42 1 -1 13 -39 -15 19 -9 23 27 -26 -6 -6 -31 23 24 -7 21 -13 -41 11 -5 1 44 -3 -17 5 -34 -12 34 -1 15 18 -38 -14 5 -20 29 30 -18 5 -12 -40 18 12 1 36 -10 -32 6 -21 -5 44 -1 -2 12 -40 -12 22 -8 23 26 -30 -6 -7 -31 28 26 -9 20 -15 -40 12 -1 2 42 -4 -21 4 -31 -9 38 0 13 20 -41 -13 8 -16 29 31 -21 2 -12 -39 19 17 -2 35 -10 -35 6 -14 -3 46 1 -6 11 -40 -15 26 -6 25 27 -31 -10 -3 -29 27 29 -12 19 -12 -43 11 6 1 42 -3 -25 5 -29 -11 40 2 7 19 -39 -19 15 -14 25 35 -24 -1 -5 -38 17 23 -6 31 -4 -39 4 -9 -7 45 7 -14 13 -36 -20 32 -1 18 30 -30 -17 3 -28 20 35 -13 11 -5 -47 8 13 -1 38 5 -35 5 -20 -16 42 10 1 22 -34 -28 17 -11 17 38 -21 -11 0 -38 11 31 -6 22 1 -45 0 1 -13 44 15 -21 8 -26 -30 31 8 5 35 -24 -27 9 -21 10 42 -11 0 2 -45 -1 24 -8 31 16 -37 -4 -10 -25 37 21 -10 18 -22 -36 18 -1 5 43 -13 -21 5 -32 -3 40 -4 8 15 -42 -11 12 -16 30 27 -24 3 -10 -40 24 21 -5 32 -12 -40 5 -10 -3 45 2 -13 10 -36 -18 31 -3 18 30 -33 -15 4 -26 21 36 -16 10 -4 -47 10 14 -6 38 6 -34 7 -19 -19 41 11 -3 23 -33 -30 18 -10 14 40 -21 -14 1 -39 6 35 -6 19 9 -45 -4 4 -16 39 20 -23 8 -20 -36 28 11 1 35 -19 -35 10 -19 2 45 -2 -4 10 -42 -13 26 -5 21 27 -35 -9 -2 -30 28 30 -11 18 -10 -46 11 7 -5 43 1 -30 7 -26 -18 40 6 1 24 -34 -26 17 -14 17 41 -19 -8 1 -43 8 32 -7 25 8 -45 -3 1 -19 40 20 -20 10 -21 -37 27 9 3 37 -17 -31 8 -25 -1 46 -3 -2 13 -44 -13 24 -10 23 31 -33 -8 -2 -34 27 32 -12 20 -7 -45 8 5 -5 43 5 -28 7 -25 -23 36 9 3 29 -32 -30 13 -17 13 45 -14 -8 3 -41 0 33 -8 25 16 -42 -5 0 -22 35 26 -18 14 -17 -42 21 9 -1 38 -7 -33 6 -22 -11 45 1 -2 17 -42 -22 23 -10 20 37 -26 -12 1 -37 14 35 -7 19 4 -47 -1 5 -14 41 20 -28 6 -20 -34 30 15 1 32 -19 -35 11 -15 1 50 -5 -10 10 -41 -15 31 -5 20 31 -36 -15 5 -29 23 38 -15 11 -5 -47 7 15 -9 39 11 -35 4 -16 -25 40 14 -8 25 -28 -37 20 -7 6 46 -12 -21 8 -37 -7 43 -3 13 22 -44 -15 11 -19 29 36 -22 3 -4 -45 14 25 -6 34 3 -43 3 -7 -18 44 14 -16 14 -27 -35 28 2 4 39 -18 -27 8 -30 -1 48 -4 3 14 -45 -16 22 -12 24 33 -30 -7 -4 -41 20 31 -10 24 0 -48 4 3 -13 44 14 -28 9 -22 -32 34 12 -1 33 -22 -35 11 -17 1 48 -5 -10 11 -42 -14 31 -5 20 30 -36 -15 5 -29 23 37 -13 10 1 -51 6 16 -11 39 15 -37 3 -15 -28 38 20 -9 26 -22 -42 18 -2 0 48 -6 -25 10 -33 -14 42 1 7 26 -38 -24 14 -20 19 43 -18 -4 3 -45 5 29 -8 28 16 -44 -3 -1 -24 37 29 -20 15 -16 -43 20 14 -5 42 -3 -36 8 -20 -17 47 8 -7 19 -33 -33 23 -6 10 45 -19 -17 7 -37 1 43 -6 11 17 -45 -12 15 -19 29 33 -26 -1 -6 -43 18 28 -8 29 3 -48 3 -3 -18 44 19 -23 12 -24 -38 29 9 0 41 -13 -36 9 -24 -4 50 2 -4 18 -41 -22 29 -8 18 40 -28 -19 6 -37 11 39 -10 13 9 -49 -6 16 -16 35 29 -31 2 -10 -38 26 28 -8 31 -6 -46 8 -3 -12 48 13 -24 10 -26 -31 34 8 2 39 -23 -35 13 -22 0 49 -3 -8 15 -43 -19 32 -7 18 36 -32 -19 5 -32 14 42 -12 9 5 -52 -4 18 -13 35 24 -35 1 -8 -39 28 28 -12 26 -6 -49 11 0 -12 49 8 -28 12 -24 -30 36 9 -1 36 -22 -38 13 -16 2 50 -3 -12 13 -42 -20 34 -4 15 35 -33 -22 7 -30 14 45 -11 6 8 -49 -5 23 -12 31 27 -37 -6 -3 -37 29 31 -14 22 -3 -51 8 6 -9 43 15 -34 7 -19 -30 36 18 -7 33 -19 -42 13 -8 -5 52 0 -20 12 -37 -25 37 1 9 38 -31 -30 14 -25 6 50 -12 -3 9 -46 -11 31 -10 23 32 -39 -13 3 -36 19 40 -16 14 4 -52 1 17 -13 38 23 -34 0 -9 -37 32 27 -12 29 -8 -48 11 0 -10 49 12 -29 12 -25 -33 35 11 -3 37 -21 -41 13 -18 -4 51 1 -15 13 -38 -23 35 -1 9 39 -30 -24 10 -29 6 47 -10 2 13 -49 -12 26 -12 26 35 -33 -11 2 -37 17 40 -12 17 7 -55 -1 16 -17 37 29 -32 0 -11 -43 26 28 -11 30 -5 -49 5 -1 -15 48 16 -26 13 -23 -37 31 14 -3 40 -13 -40 11 -17 -12 51 4 -15 18 -34 -33 30 0 7 44 -20 -30 10 -30 -2 51 -4 0 21 -44 -22 26 -13 20 42 -26 -15 6 -39 5 44 -8 15 16 -50 -12 17 -20 29 36 -27 -3 -1 -46 16 33 -10 27 13 -48 -3 4 -25 39 30 -23 10 -12 -49 20 19 -7 39 4 -44 5 -10 -23 45 18 -16 22 -21 -44 22 6 -4 46 -4 -36 10 -24 -19 49 10 -6 28 -32 -38 21 -9 3 50 -10 -26 13 -36 -14 44 0 5 30 -37 -30 18 -20 11 50 -13 -12 12 -45 -9 37 -4 17 30 -41 -18 10 -29 19 46 -17 2 8 -50 -3 29 -10 29 29 -41 -9 2 -36 26 38 -15 16 3 -54 2 19 -16 38 23 -38 1 -8 -42 30 29 -15 27 -5 -50 6 6 -16 45 20 -31 9 -19 -42 30 19 -8 37 -8 -45 9 -7 -15 50 13 -22 17 -26 -40 33 8 -2 43 -13 -40 11 -21 -14 49 8 -13 22 -35 -36 29 -3 4 46 -16 -31 13 -31 -11 50 2 -2 24 -39 -32 25 -13 11 49 -18 -18 12 -39 -11 46 -5 9 29 -42 -24 17 -22 17 50 -19 -8 9 -47 -7 39 -9 19 31 -42 -17 11 -30 19 47 -18 3 8 -52 -5 30 -10 26 30 -41 -11 4 -37 23 41 -16 14 5 -53 -1 19 -15 38 29 -38 -3 -4 -41 24 36 -15 23 4 -53 2 10 -17 42 28 -32 6 -11 -44 25 27 -10 33 3 -49 5 0 -21 44 25 -25 14 -17 -47 24 18 -9 41 2 -47 5 -12 -26 47 22 -19 23 -20 -47 24 9 -8 48 1 -40 9 -20 -30 44 18 -13 29 -21 -47 19 0 -6 51 2 -33 12 -27 -29 43 13 -6 34 -23 -43 16 -12 -9 54 2 -22 15 -34 -33 37 6 2 43 -22 -37 15 -19 -8 54 1 -16 19 -38 -31 33 -2 3 46 -19 -33 12 -29 -10 51 2 -4 25 -41 -35 25 -7 7 51 -18 -25 12 -37 -13 47 1 0 32 -39 -31 22 -16 7 54 -15 -18 13 -45 -16 44 -2 8 36 -38 -29 13 -22 5 54 -10 -11 14 -45 -19 37 -6 12 41 -33 -25 15 -31 5 52 -9 -2 17 -48 -19 32 -10 15 43 -28 -21 10 -38 1 51 -6 6 23 -46 -21 23 -17 17 49 -25 -15 10 -44 -2 45 -7 11 29 -46 -22 18 -23 15 50 -19 -9 11 -48 -9 40 -8 18 35 -41 -21 15 -28 14 53 -13 -1 13 -51 -14 32 -10 20 40 -37 -20 8 -37 10 51 -10 6 18 -50 -16 28 -15 20 42 -32 -16 9 -43 2 47 -7 10 24 -47 -20 19 -21 21 49 -25 -13 9 -47 -5 41 -7 16 30 -43 -23 18 -25 16 51 -18 -5 11 -49 -10 38 -10 20 39 -39 -24 13 -31 10 52 -12 0 16 -50 -18 31 -11 19 44 -31 -21 10 -41 3 50 -7 5 24 -47 -21 23 -18 16 49 -24 -18 9 -42 -6 45 -6 9 31 -45 -27 19 -22 13 53 -17 -16 13 -47 -15 39 -6 14 37 -36 -30 18 -30 5 55 -8 -9 19 -46 -24 37 -6 11 45 -28 -27 11 -33 -4 53 -4 -2 24 -43 -31 28 -8 11 53 -18 -26 14 -36 -13 51 0 -2 32 -37 -36 22 -14 2 55 -10 -23 14 -38 -26 44 2 3 39 -28 -41 18 -18 -4 54 -1 -20 19 -35 -36 35 3 0 46 -18 -39 13 -24 -16 54 8 -14 24 -29 -42 28 1 -3 53 -5 -38 11 -24 -26 48 15 -12 32 -23 -49 20 -1 -10 53 8 -36 12 -23 -38 39 20 -10 37 -11 -51 11 -3 -18 51 19 -31 14 -17 -48 30 21 -11 41 1 -52 7 -4 -28 46 29 -26 18 -10 -53 17 21 -14 43 15 -48 3 -4 -36 35 34 -19 21 -2 -56 6 18 -19 38 29 -40 -1 -2 -45 24 38 -17 20 11 -55 -7 16 -25 32 41 -32 -2 3 -50 9 39 -13 21 24 -48 -13 13 -31 24 50 -22 -4 10 -52 -8 38 -11 21 39 -41 -20 14 -35 9 52 -12 -2 19 -49 -23 33 -11 16 48 -28 -26 14 -37 -6 55 -2 -2 30 -41 -35 28 -12 4 56 -11 -30 15 -36 -23 49 6 -2 38 -27 -43 19 -12 -7 59 3 -28 19 -30 -37 39 11 -6 44 -13 -48 13 -14 -21 54 19 -23 20 -22 -49 26 16 -11 47 7 -47 5 -10 -32 42 30 -20 24 -7 -56 9 16 -18 42 24 -40 1 -6 -46 27 37 -17 23 11 -55 -4 16 -22 34 43 -32 -3 3 -51 7 41 -11 23 28 -49 -18 13 -28 19 52 -19 -4 13 -51 -12 37 -9 15 40 -37 -27 15 -32 0 56 -7 -8 24 -46 -31 32 -7 5 52 -18 -35 14 -30 -19 53 6 -8 31 -30 -45 23 -3 -3 55 3 -33 12 -26 -37 42 19 -9 37 -10 -54 11 -1 -21 50 23 -32 14 -14 -49 26 29 -14 38 10 -51 0 2 -32 39 42 -27 11 0 -58 6 30 -16 33 32 -46 -12 6 -41 18 50 -16 9 16 -55 -16 29 -16 20 46 -31 -21 10 -44 -6 52 -5 5 30 -42 -33 25 -16 4 58 -10 -25 16 -38 -28 44 6 -2 44 -23 -46 17 -13 -13 56 11 -25 19 -22 -46 31 17 -10 44 1 -48 8 -7 -29 44 31 -22 21 -9 -58 13 20 -19 40 25 -46 -4 -1 -42 23 46 -17 17 15 -58 -10 25 -20 27 47 -29 -13 8 -48 -2 46 -7 9 34 -44 -30 21 -23 7 57 -10 -19 18 -42 -29 44 1 1 46 -24 -44 14 -18 -16 55 10 -22 23 -26 -47 29 12 -10 48 6 -48 7 -11 -37 42 31 -19 23 -4 -59 8 18 -20 42 31 -40 -3 -1 -46 19 44 -14 17 20 -55 -16 21 -24 23 52 -24 -14 11 -48 -10 47 -6 9 39 -39 -35 20 -25 0 59 -4 -21 20 -38 -38 39 5 -5 50 -13 -46 13 -16 -26 51 21 -22 26 -16 -53 19 16 -15 46 21 -45 2 -6 -42 31 43 -17 21 8 -58 -7 21 -25 31 45 -31 -9 7 -49 0 48 -9 12 31 -45 -29 23 -24 7 59 -11 -19 18 -43 -30 45 4 -1 46 -20 -46 15 -15 -18 57 15 -25 23 -22 -51 26 16 -12 46 10 -49 4 -5 -38 36 37 -21 20 4 -61 1 22 -20 31 40 -40 -11 7 -45 6 50 -10 9 28 -48 -28 26 -21 8 58 -14 -23 17 -40 -27 47 3 -2 43 -20 -48 17 -11 -18 56 15 -27 20 -21 -50 27 21 -14 42 12 -51 1 0 -37 35 41 -23 13 8 -60 -3 29 -17 28 44 -37 -17 10 -42 3 54 -8 3 29 -47 -32 29 -13 5 57 -11 -30 15 -31 -31 49 11 -9 40 -16 -53 13 -3 -20 51 22 -33 12 -12 -52 21 31 -14 35 19 -53 -7 7 -34 28 48 -24 3 13 -55 -11 39 -13 19 46 -34 -29 14 -33 -8 59 0 -10 30 -36 -45 28 -1 -3 56 0 -40 10 -19 -37 42 25 -17 34 -3 -58 6 12 -23 44 39 -34 2 2 -53 10 43 -14 23 30 -50 -23 17 -30 14 57 -12 -11 20 -45 -29 41 0 3 51 -20 -44 15 -21 -21 54 16 -23 25 -20 -55 20 16 -14 47 17 -47 1 -5 -45 27 45 -19 16 14 -58 -11 26 -22 25 51 -29 -17 13 -45 -12 50 -2 2 40 -35 -42 23 -16 -9 60 5 -29 19 -27 -46 36 20 -12 45 5 -54 4 0 -34 40 41 -28 11 3 -60 -1 34 -15 28 40 -41 -21 14 -41 0 57 -5 -4 27 -43 -36 32 -8 0 57 -5 -38 16 -26 -35 47 21 -15 35 -9 -58 8 7 -23 45 35 -36 0 0 -55 11 42 -13 20 31 -50 -23 21 -30 10 59 -12 -14 19 -47 -30 41 1 -2 51 -14 -46 13 -15 -27 52 23 -24 23 -12 -60 14 22 -19 42 30 -46 -5 4 -44 18 51 -16 11 23 -52 -25 29 -18 10 57 -18 -26 15 -38 -26 48 11 -6 42 -19 -52 18 -3 -20 54 25 -35 13 -10 -53 19 34 -15 31 24 -54 -13 13 -36 19 56 -18 -3 19 -51 -25 39 -7 6 52 -19 -38 16 -28 -23 55 15 -17 30 -21 -57 17 13 -19 49 27 -46 -1 0 -50 21 43 -15 18 23 -54 -21 24 -24 16 59 -19 -22 16 -41 -25 48 4 -3 43 -19 -53 16 -7 -22 55 24 -30 16 -12 -58 16 30 -15 35 28 -51 -13 11 -38 17 55 -15 -1 24 -49 -27 34 -8 6 56 -17 -38 16 -26 -30 52 19 -18 32 -13 -59 13 13 -21 45 32 -39 -1 0 -52 11 46 -14 17 30 -50 -27 23 -25 7 61 -10 -21 19 -37 -37 41 11 -7 46 -5 -55 10 -6 -31 46 34 -27 14 2 -61 4 33 -16 27 40 -42 -22 15 -38 1 60 -6 -7 29 -40 -42 31 -3 -6 57 3 -44 11 -16 -42 39 34 -17 31 5 -60 -3 19 -27 31 48 -30 -10 11 -52 -11 50 -6 6 43 -34 -42 20 -16 -13 60 12 -28 20 -22 -53 27 22 -15 42 19 -54 -5 6 -40 26 53 -19 3 18 -55 -23 37 -13 11 54 -21 -37 15 -30 -26 55 17 -16 32 -16 -56 14 11 -22 45 32 -41 0 1 -53 12 48 -15 17 32 -49 -31 22 -24 3 61 -8 -25 19 -33 -41 39 14 -11 46 0 -55 6 1 -32 41 42 -26 10 7 -61 -5 38 -17 20 48 -35 -29 16 -36 -11 59 5 -12 31 -29 -52 24 8 -14 53 17 -43 5 -7 -51 25 44 -16 21 21 -56 -19 25 -23 15 58 -20 -24 17 -40 -31 50 10 -5 46 -11 -56 13 -2 -26 48 34 -32 10 2 -59 3 38 -14 25 41 -43 -26 17 -34 -1 63 2 -16 29 -35 -50 29 6 -11 53 12 -49 5 -6 -45 31 45 -19 15 18 -57 -17 28 -21 18 58 -20 -27 17 -40 -27 51 10 -8 41 -17 -57 13 1 -26 49 35 -33 7 -2 -58 7 42 -12 21 39 -45 -31 19 -32 -1 62 1 -19 25 -32 -49 33 12 -13 50 12 -53 3 0 -43 30 46 -20 13 19 -57 -20 34 -17 13 57 -20 -33 16 -33 -31 51 19 -14 38 -10 -58 11 8 -24 45 40 -38 -2 6 -54 1 49 -11 11 39 -39 -38 21 -20 -11 59 8 -27 22 -23 -52 29 23 -15 42 20 -54 -8 8 -41 23 55 -17 1 23 -53 -29 36 -9 2 58 -10 -43 15 -22 -38 47 28 -19 28 1 -62 1 20 -25 31 49 -32 -15 14 -48 -12 54 1 -1 40 -28 -51 19 -9 -19 56 24 -35 13 -9 -58 18 37 -16 28 33 -50 -22 17 -34 5 63 -5 -18 25 -37 -44 35 9 -11 53 7 -51 5 -2 -42 33 48 -21 14 16 -59 -18 32 -15 13 58 -18 -33 17 -32 -32 52 19 -16 37 -8 -60 9 14 -27 41 44 -34 -6 9 -53 -7 51 -6 8 44 -33 -46 22 -15 -18 59 16 -32 17 -13 -57 19 31 -16 34 30 -51 -18 14 -38 8 59 -7 -11 26 -40 -43 31 4 -8 54 9 -49 6 -8 -45 31 46 -20 16 19 -58 -21 29 -21 11 60 -15 -32 18 -34 -36 48 18 -13 38 -3 -60 3 10 -30 38 48 -30 -4 11 -56 -13 48 -5 8 48 -27 -47 17 -16 -23 56 23 -29 18 -8 -62 10 31 -16 32 40 -42 -21 16 -39 -4 60 1 -10 30 -31 -52 26 6 -18 52 21 -45 2 -3 -49 19 48 -15 14 28 -51 -33 28 -17 -2 62 0 -34 17 -24 -49 36 28 -15 36 14 -59 -9 16 -34 21 57 -17 -12 20 -49 -32 41 5 -4 52 -7 -53 9 -6 -37 42 41 -25 13 9 -61 -11 37 -18 17 54 -26 -35 17 -31 -27 52 19 -17 32 -11 -62 9 19 -25 37 46 -38 -12 11 -51 -10 55 -1 -1 43 -30 -51 20 -6 -22 56 26 -35 10 -4 -60 12 40 -16 22 38 -48 -31 19 -28 -7 62 6 -25 25 -24 -56 25 22 -17 45 29 -49 -11 8 -43 10 59 -9 -3 30 -46 -43 31 -4 -8 59 10 -46 8 -10 -50 29 46 -18 19 22 -57 -25 25 -22 6 63 -9 -31 19 -29 -44 41 24 -15 38 12 -61 -7 14 -33 25 57 -20 -10 20 -46 -32 44 4 -4 53 -4 -50 9 -7 -39 43 45 -22 11 12 -61 -14 37 -13 12 56 -19 -39 16 -25 -33 51 25 -18 29 -1 -63 0 22 -25 28 52 -31 -20 15 -45 -22 52 6 -8 43 -16 -59 11 4 -28 44 42 -32 0 7 -57 -8 48 -7 9 48 -28 -46 16 -19 -25 56 27 -29 19 -6 -61 7 35 -18 26 44 -40 -28 16 -34 -15 59 10 -18 32 -19 -60 16 16 -19 43 38 -42 -11 8 -49 -1 57 -3 -1 39 -32 -50 21 -2 -17 54 25 -41 5 -3 -58 10 46 -12 17 39 -43 -37 21 -22 -12 60 12 -29 18 -16 -58 19 30 -16 32 35 -49 -21 18 -37 -2 62 1 -15 29 -31 -55 25 15 -17 49 27 -49 -7 5 -48 10 56 -8 -1 34 -43 -44 27 -4 -12 57 16 -43 8 -6 -54 20 46 -17 17 33 -49 -35 27 -20 -5 62 7 -32 18 -19 -54 26 32 -17 32 30 -52 -20 19 -33 4 63 -2 -18 26 -32 -52 31 18 -15 46 24 -54 -7 8 -45 13 58 -10 -6 30 -43 -44 31 -1 -13 57 16 -46 2 -4 -51 21 51 -17 14 30 -49 -37 27 -16 -5 62 8 -38 14 -16 -55 25 37 -17 28 28 -52 -26 21 -29 1 65 0 -24 22 -28 -54 30 26 -14 41 27 -54 -15 11 -40 8 63 -5 -14 27 -36 -49 28 10 -15 50 22 -50 -2 3 -49 14 56 -9 1 34 -44 -45 27 -3 -10 58 17 -43 7 -7 -53 18 47 -12 15 34 -48 -38 23 -18 -9 63 11 -33 17 -15 -57 21 37 -15 29 34 -50 -27 17 -31 -4 62 6 -24 24 -22 -59 23 26 -18 37 34 -48 -19 12 -41 -2 62 2 -11 32 -28 -56 22 14 -18 47 34 -43 -7 7 -51 0 55 -3 -2 38 -34 -52 19 1 -21 53 31 -38 0 2 -56 0 48 -8 9 45 -32 -47 19 -12 -21 53 27 -33 12 -2 -62 2 43 -14 17 48 -33 -40 17 -24 -23 60 25 -25 23 -5 -63 3 31 -20 26 50 -33 -32 17 -36 -25 55 18 -18 31 -6 -62 1 23 -25 31 53 -29 -21 16 -43 -26 51 14 -13 41 -6 -62 3 10 -31 33 53 -27 -11 16 -50 -30 46 6 -7 48 -5 -58 5 2 -37 35 49 -23 -1 19 -54 -31 39 -1 -1 55 -4 -51 8 -7 -43 35 48 -18 9 20 -56 -31 34 -10 0 60 0 -44 10 -13 -49 31 43 -15 17 26 -54 -31 27 -20 0 63 3 -36 15 -19 -52 26 39 -17 25 30 -52 -29 21 -26 -2 62 6 -27 20 -21 -58 18 32 -16 34 35 -48 -26 17 -34 -6 62 8 -20 26 -20 -60 17 24 -19 36 42 -43 -21 11 -41 -13 59 10 -13 35 -18 -59 10 17 -24 39 46 -35 -15 11 -49 -20 53 8 -8 41 -13 -60 7 8 -30 35 53 -27 -10 14 -50 -26 46 7 -6 50 -6 -57 4 0 -37 35 52 -21 -1 23 -51 -33 40 1 -5 54 1 -52 4 -3 -42 29 53 -17 6 26 -50 -38 31 -2 -8 57 11 -46 7 -6 -52 19 51 -12 10 32 -45 -40 25 -9 -11 60 19 -40 10 -7 -58 11 48 -11 16 41 -39 -42 21 -16 -19 58 25 -33 13 -3 -62 -1 41 -12 16 50 -29 -43 14 -22 -28 53 32 -25 19 3 -64 -9 33 -15 16 57 -19 -39 15 -23 -37 46 33 -20 24 12 -62 -18 29 -19 10 64 -9 -35 17 -24 -46 37 36 -16 28 22 -58 -24 21 -22 3 64 1 -30 18 -20 -55 26 34 -14 30 34 -51 -27 19 -30 -6 62 11 -26 23 -15 -61 13 32 -16 30 45 -41 -30 17 -31 -19 57 19 -20 28 -8 -62 3 29 -20 26 54 -27 -29 16 -36 -32 51 24 -17 33 4 -61 -8 22 -24 18 62 -14 -27 18 -32 -43 39 28 -15 35 19 -56 -17 18 -30 9 63 -3 -23 21 -26 -56 26 27 -16 38 33 -49 -24 15 -35 -7 62 9 -21 28 -19 -63 13 27 -19 34 45 -37 -27 15 -37 -22 55 19 -18 32 -5 -62 -1 22 -25 24 56 -23 -28 17 -35 -37 47 25 -14 35 10 -62 -14 20 -28 14 62 -8 -26 19 -31 -48 33 27 -14 36 28 -53 -21 19 -32 -1 63 8 -23 24 -19 -60 16 28 -17 35 44 -42 -31 14 -35 -18 58 19 -19 31 -7 -64 0 25 -19 26 56 -24 -32 15 -33 -36 47 29 -16 30 11 -61 -15 23 -24 12 61 -7 -30 17 -26 -50 32 33 -15 31 29 -53 -28 22 -26 -5 61 9 -31 18 -15 -59 13 35 -14 23 45 -39 -37 15 -26 -21 56 26 -24 21 -1 -63 -3 35 -15 16 55 -18 -41 14 -23 -36 42 36 -20 20 16 -60 -26 28 -17 2 61 2 -40 11 -15 -51 24 45 -15 17 34 -47 -38 23 -13 -11 58 21 -37 12 -4 -61 2 45 -9 12 47 -29 -48 14 -13 -30 48 40 -27 7 10 -59 -20 41 -2 2 56 -5 -52 8 -7 -41 30 52 -15 5 25 -50 -41 30 0 -9 57 20 -46 0 1 -52 6 57 -2 1 37 -29 -55 17 3 -23 47 42 -34 -7 10 -51 -19 50 7 -6 46 -7 -59 3 6 -32 30 58 -17 -14 20 -45 -41 36 16 -11 45 20 -52 -13 10 -39 6 63 1 -17 28 -27 -59 20 21 -18 39 40 -39 -25 13 -37 -18 57 18 -16 31 -6 -64 -4 24 -22 22 58 -18 -32 17 -31 -40 41 33 -15 31 20 -57 -25 23 -21 1 60 8 -32 14 -16 -58 16 40 -13 24 42 -39 -40 17 -18 -22 57 31 -28 13 3 -60 -11 40 -7 7 55 -14 -48 9 -12 -37 36 49 -16 8 21 -51 -37 31 -1 -7 56 18 -45 0 0 -50 9 54 -4 -1 37 -30 -53 17 5 -24 44 43 -31 -11 10 -48 -24 48 8 -8 44 -1 -59 -2 10 -32 22 59 -11 -18 22 -35 -48 31 24 -15 38 29 -50 -23 13 -36 -6 61 13 -22 24 -12 -61 6 30 -17 24 50 -27 -34 13 -26 -34 50 33 -20 22 13 -61 -24 32 -15 2 61 2 -39 9 -12 -51 21 46 -11 13 37 -40 -46 17 -8 -19 55 33 -33 2 5 -58 -13 48 0 0 47 -11 -55 2 1 -35 30 54 -15 -7 19 -44 -42 33 13 -10 47 24 -48 -13 10 -41 -1 61 6 -15 30 -18 -61 7 23 -19 31 51 -28 -31 14 -33 -35 47 29 -16 26 13 -59 -21 24 -22 6 62 3 -36 14 -16 -53 19 44 -11 18 40 -41 -43 16 -15 -21 52 35 -29 7 5 -58 -16 42 -2 1 53 -7 -54 3 0 -39 24 56 -13 -5 26 -41 -48 28 13 -15 47 30 -46 -15 9 -44 -10 58 11 -14 33 -10 -62 1 21 -22 25 58 -20 -30 16 -32 -42 39 33 -15 27 22 -55 -29 23 -18 -5 63 15 -34 11 -8 -58 4 44 -7 11 48 -26 -48 12 -10 -30 43 47 -23 2 16 -52 -32 39 7 -7 51 11 -50 -6 5 -42 11 60 0 -10 31 -25 -59 15 18 -19 34 47 -33 -26 15 -37 -33 49 28 -15 29 9 -61 -20 23 -21 4 62 3 -34 11 -15 -56 18 44 -11 17 41 -35 -47 15 -10 -22 50 39 -28 2 10 -54 -24 44 4 -2 49 4 -54 -5 6 -42 16 60 -6 -12 26 -31 -54 21 19 -16 38 42 -39 -26 13 -37 -23 54 26 -17 26 4 -61 -15 27 -16 9 60 -1 -38 11 -13 -52 22 46 -9 13 35 -39 -46 19 -5 -18 49 38 -32 -1 10 -52 -22 46 7 -4 48 1 -57 -6 8 -35 18 60 -6 -16 22 -29 -53 21 25 -14 33 43 -38 -32 14 -29 -24 54 28 -21 21 6 -60 -20 32 -10 4 58 2 -45 6 -8 -49 16 53 -7 5 35 -34 -51 17 4 -22 45 44 -30 -11 11 -47 -26 46 17 -9 42 8 -58 -14 15 -29 9 62 5 -26 18 -21 -56 14 36 -13 24 46 -32 -42 14 -18 -28 47 40 -20 10 13 -57 -30 35 -1 -4 55 15 -49 -6 2 -45 5 57 2 -8 31 -22 -60 7 18 -20 29 53 -24 -27 16 -35 -38 41 32 -14 28 22 -53 -30 20 -18 -7 60 20 -32 7 -5 -58 -3 44 -1 6 45 -15 -54 3 -2 -34 32 53 -14 -7 21 -42 -47 28 18 -11 41 34 -45 -23 14 -35 -17 57 22 -20 24 -1 -61 -9 29 -13 12 59 -4 -44 10 -14 -49 24 51 -7 7 33 -37 -50 16 3 -19 47 42 -31 -12 10 -47 -30 46 17 -10 40 12 -59 -18 15 -27 5 62 6 -26 17 -15 -59 9 38 -10 17 49 -25 -47 9 -12 -35 41 46 -19 2 20 -49 -41 29 7 -11 49 26 -45 -15 9 -41 -10 57 14 -12 30 -6 -60 -7 26 -20 16 59 -10 -36 10 -20 -49 24 43 -10 13 34 -40 -47 17 -4 -21 46 42 -28 -7 10 -50 -27 42 12 -9 43 14 -55 -14 13 -33 4 62 9 -23 21 -14 -61 6 34 -11 19 50 -21 -44 10 -16 -36 37 46 -12 7 23 -45 -43 27 7 -13 48 32 -41 -15 9 -44 -15 54 17 -12 33 0 -61 -13 22 -20 11 61 4 -35 9 -15 -53 14 45 -6 14 40 -31 -51 10 -3 -26 42 49 -20 -7 13 -47 -39 34 20 -7 41 25 -50 -24 13 -31 -11 57 21 -21 20 -2 -60 -11 34 -8 7 56 -4 -45 2 -8 -45 18 53 -5 1 29 -32 -57 14 12 -20 37 47 -28 -24 12 -36 -35 40 30 -13 28 21 -53 -30 20 -16 -6 58 22 -32 4 0 -56 -9 45 3 1 47 -5 -57 -3 5 -34 17 60 -2 -16 21 -27 -55 16 29 -12 27 44 -29 -37 11 -21 -29 43 42 -16 12 17 -51 -39 26 1 -10 52 27 -40 -12 4 -45 -14 53 16 -10 34 0 -61 -12 21 -20 10 60 1 -32 10 -15 -54 11 42 -4 12 42 -26 -52 9 -2 -28 36 51 -16 -13 16 -40 -45 32 22 -10 36 32 -43 -30 13 -28 -19 55 29 -21 14 6 -57 -22 33 -1 1 53 10 -47 -5 3 -44 4 56 7 -8 30 -15 -62 1 20 -19 23 57 -12 -31 10 -23 -47 23 43 -9 14 34 -37 -46 14 -3 -22 45 42 -26 -9 12 -44 -36 40 21 -10 37 21 -51 -25 14 -26 -8 57 25 -22 11 -1 -59 -14 38 -2 3 51 1 -49 -4 -1 -40 12 59 2 -9 28 -19 -58 6 23 -14 26 54 -17 -34 11 -23 -42 28 45 -11 12 29 -40 -48 16 0 -17 45 44 -31 -14 10 -42 -32 41 23 -9 33 19 -54 -28 16 -19 -7 57 23 -25 9 0 -57 -15 41 4 -1 50 0 -52 -6 4 -35 10 59 4 -15 23 -17 -60 3 28 -13 19 52 -13 -40 6 -14 -41 29 48 -10 6 28 -37 -50 15 11 -18 40 46 -28 -21 9 -35 -34 41 30 -12 27 22 -50 -35 19 -12 -12 56 30 -29 1 3 -52 -21 42 11 -4 42 9 -52 -16 10 -28 2 60 14 -22 17 -11 -59 -4 36 -4 9 52 -6 -48 1 -4 -40 16 54 -2 -7 25 -25 -57 8 22 -17 27 52 -19 -34 10 -23 -40 31 43 -10 14 30 -39 -49 18 3 -18 43 44 -26 -16 11 -40 -35 37 27 -10 30 25 -50 -32 14 -18 -11 54 30 -25 3 5 -54 -24 39 8 -2 46 14 -51 -16 7 -34 -1 58 16 -17 19 -8 -59 -11 31 -6 9 56 0 -45 0 -6 -43 9 56 3 -4 29 -19 -59 0 19 -18 22 55 -10 -34 9 -21 -46 22 45 -5 12 35 -32 -52 8 5 -23 36 51 -18 -16 13 -37 -45 29 29 -8 29 34 -39 -40 11 -16 -23 46 41 -19 2 11 -47 -39 29 15 -6 43 27 -41 -24 9 -32 -18 52 28 -17 18 8 -55 -29 27 -4 -3 53 19 -42 -11 1 -45 -11 51 18 -10 31 0 -59 -17 20 -15 6 59 12 -33 5 -7 -53 -4 46 5 1 41 -7 -57 -8 8 -27 16 61 4 -24 15 -18 -56 3 39 -4 13 48 -15 -49 2 -4 -35 23 55 -3 -9 23 -30 -55 9 25 -13 25 51 -20 -39 7 -19 -38 29 48 -6 7 27 -36 -50 14 10 -16 37 47 -25 -25 10 -30 -40 34 37 -9 18 29 -40 -44 15 -5 -18 46 42 -25 -12 12 -42 -40 33 24 -7 32 27 -43 -34 12 -21 -17 52 36 -19 3 11 -50 -35 32 10 -4 44 27 -44 -23 8 -33 -16 52 30 -16 18 8 -55 -28 27 -1 -4 51 22 -41 -11 4 -43 -15 51 20 -10 30 5 -56 -22 20 -14 1 57 19 -32 1 -2 -48 -11 46 12 0 40 4 -56 -16 11 -26 5 59 15 -22 9 -8 -55 -10 38 1 6 48 2 -52 -10 3 -33 5 60 12 -17 21 -11 -56 -7 30 -5 10 51 0 -45 -1 -6 -43 8 53 7 -4 29 -13 -58 -5 20 -17 16 57 0 -35 4 -11 -49 9 50 3 2 36 -14 -57 -4 10 -25 19 56 -2 -28 11 -19 -54 6 42 -1 12 44 -15 -53 -1 0 -32 21 56 -1 -16 19 -21 -56 5 31 -7 20 49 -13 -45 3 -9 -38 19 52 0 -7 24 -25 -57 5 21 -14 24 52 -11 -40 4 -17 -43 19 48 -3 4 33 -24 -54 2 12 -19 25 54 -9 -28 11 -23 -49 16 43 -2 11 37 -22 -52 0 1 -26 24 56 -5 -18 14 -25 -52 10 33 -5 19 45 -20 -47 4 -7 -32 23 55 -1 -8 22 -26 -54 6 24 -10 22 50 -14 -39 2 -14 -40 22 50 -1 -2 28 -25 -55 3 14 -16 25 52 -11 -33 7 -17 -46 17 45 0 9 33 -22 -55 1 7 -22 25 55 -4 -24 11 -20 -51 11 37 -4 12 41 -16 -50 1 -1 -30 21 53 1 -15 18 -21 -56 4 32 -7 16 46 -10 -45 0 -7 -38 15 54 1 -8 24 -18 -57 -2 22 -12 15 54 -2 -38 0 -11 -45 8 50 5 -2 32 -13 -56 -7 15 -19 15 58 5 -30 5 -12 -51 -1 44 5 3 40 -4 -54 -9 9 -25 12 58 12 -24 10 -7 -55 -6 38 4 5 46 2 -50 -13 4 -34 2 57 16 -15 15 -6 -57 -17 29 0 5 51 14 -43 -12 1 -40 -6 51 20 -11 24 3 -57 -22 22 -8 3 52 22 -36 -8 0 -46 -18 43 21 -5 30 11 -52 -28 15 -15 -6 51 29 -27 -5 3 -48 -29 37 21 -4 36 21 -43 -30 9 -19 -15 49 38 -16 1 9 -46 -38 27 16 -6 38 34 -34 -32 6 -24 -25 40 41 -10 7 18 -44 -45 18 12 -10 38 43 -23 -29 6 -28 -34 29 42 -5 12 25 -34 -50 8 4 -16 31 50 -12 -23 8 -27 -46 17 40 -2 14 38 -24 -50 0 3 -25 26 54 -2 -18 14 -21 -52 5 37 -2 14 45 -10 -48 -6 -2 -33 15 55 9 -13 20 -11 -56 -8 28 -3 11 50 6 -41 -8 -3 -39 -2 53 16 -10 25 -4 -56 -19 20 -7 3 54 20 -33 -9 -2 -45 -15 44 21 -4 30 12 -50 -29 10 -13 -6 51 33 -24 -7 4 -45 -30 33 24 -5 32 26 -41 -35 9 -14 -20 43 41 -13 -3 12 -40 -42 21 21 -6 32 40 -28 -36 5 -19 -31 31 49 -3 0 19 -31 -52 6 18 -10 26 51 -12 -35 2 -16 -42 15 49 3 5 30 -16 -55 -7 13 -16 15 54 7 -30 3 -9 -50 -5 43 8 2 35 2 -53 -18 9 -22 -1 56 21 -23 4 -2 -51 -22 32 13 1 40 20 -44 -25 7 -24 -15 50 34 -12 5 11 -48 -38 22 14 -6 39 36 -30 -29 6 -26 -31 34 44 -4 9 22 -35 -49 9 11 -13 31 48 -14 -27 3 -21 -45 16 45 2 8 32 -17 -54 -6 9 -20 18 55 6 -25 4 -12 -49 -3 42 10 5 39 1 -50 -15 6 -25 -1 54 23 -18 8 -3 -51 -23 32 9 -1 43 22 -39 -26 4 -28 -20 46 36 -9 10 14 -43 -41 16 10 -8 37 41 -23 -28 4 -26 -35 27 42 -3 9 27 -27 -50 1 10 -16 24 54 -3 -27 4 -20 -47 4 41 5 7 36 -9 -52 -14 7 -23 8 56 16 -21 7 -6 -53 -20 34 10 4 40 15 -41 -23 5 -27 -12 47 33 -13 8 8 -44 -40 19 11 -3 37 39 -28 -32 3 -24 -31 32 43 -2 5 24 -31 -52 4 12 -12 26 50 -5 -30 3 -17 -46 8 44 9 3 34 -8 -54 -14 11 -19 9 53 16 -25 1 -5 -51 -18 37 15 -1 35 15 -46 -28 6 -22 -13 45 37 -15 0 9 -43 -38 20 20 -4 31 38 -28 -37 2 -17 -30 29 48 0 -1 20 -25 -54 0 19 -8 19 50 -2 -36 -5 -11 -42 2 48 14 -3 28 -3 -54 -20 14 -10 3 51 26 -29 -8 0 -43 -25 35 25 -3 29 21 -42 -39 8 -6 -16 39 44 -11 -13 10 -34 -46 15 30 -1 21 39 -15 -45 -3 -7 -29 17 53 11 -11 17 -13 -53 -11 27 -1 7 48 13 -37 -14 0 -36 -11 48 26 -7 18 10 -48 -36 17 1 -5 43 39 -24 -23 4 -31 -36 26 39 -2 14 28 -29 -49 -2 7 -17 23 55 1 -23 7 -17 -49 -2 37 7 6 38 1 -48 -17 5 -24 0 51 27 -15 6 1 -47 -32 24 16 -3 37 31 -33 -30 2 -22 -27 35 45 -3 5 19 -30 -48 5 17 -9 24 48 -6 -35 -1 -13 -40 4 46 14 -2 28 -5 -51 -20 14 -10 3 53 24 -27 -9 1 -42 -26 33 25 -4 25 25 -39 -40 3 -6 -18 36 47 -8 -13 9 -27 -47 10 32 1 15 42 -9 -44 -8 -2 -32 7 51 18 -13 12 -6 -52 -22 23 6 3 44 24 -32 -23 1 -32 -23 40 37 -5 10 18 -37 -45 6 10 -11 31 49 -8 -29 -1 -19 -42 8 44 9 6 32 -9 -52 -16 11 -17 4 54 22 -22 -2 -3 -45 -25 32 22 0 30 25 -37 -36 4 -13 -18 35 46 -4 -7 12 -29 -50 6 27 1 18 45 -7 -42 -9 -4 -34 5 51 19 -9 17 -4 -51 -26 21 1 2 43 29 -30 -22 -1 -32 -27 33 37 -1 13 21 -32 -46 1 8 -12 28 53 -1 -25 1 -16 -45 -2 41 10 6 36 3 -48 -21 9 -17 0 51 32 -16 -3 3 -43 -36 23 20 -2 29 34 -29 -37 0 -12 -27 25 49 4 -7 15 -20 -50 -7 25 -1 12 48 9 -37 -16 -3 -36 -11 46 29 -5 17 10 -44 -38 13 5 -7 38 41 -15 -23 2 -25 -39 18 42 6 11 29 -14 -50 -11 7 -16 11 54 18 -22 -1 -5 -49 -21 34 20 0 31 22 -38 -35 3 -13 -18 37 45 -6 -6 9 -27 -49 3 26 -2 19 43 -3 -43 -11 -5 -31 2 48 21 -7 14 0 -50 -30 20 6 -1 41 34 -23 -24 0 -28 -34 27 41 2 8 25 -23 -52 -5 10 -12 15 54 7 -24 -3 -10 -45 -14 37 19 1 31 13 -43 -33 5 -11 -12 39 42 -9 -11 6 -33 -46 11 30 2 19 41 -9 -42 -11 -3 -28 3 51 20 -11 11 -2 -48 -28 21 10 1 39 30 -28 -28 0 -25 -28 29 45 4 5 21 -24 -52 -4 13 -9 17 50 10 -31 -10 -7 -43 -12 39 23 -1 25 14 -43 -37 5 -5 -9 40 43 -9 -15 5 -26 -45 9 35 5 11 35 -4 -47 -17 -2 -24 2 50 25 -14 4 1 -46 -31 21 16 0 32 32 -24 -35 -2 -17 -27 23 47 9 -2 17 -19 -52 -11 19 -3 11 48 17 -31 -15 -3 -34 -19 39 32 0 17 17 -38 -44 2 4 -9 28 49 -4 -23 0 -17 -43 -1 40 13 6 32 3 -46 -25 7 -15 -7 46 35 -11 -7 3 -37 -40 15 25 2 24 36 -15 -42 -10 -7 -27 11 50 18 -8 11 -6 -49 -25 21 9 4 42 28 -28 -29 0 -24 -26 27 44 6 6 21 -25 -51 -7 12 -7 14 49 13 -29 -10 -8 -40 -16 38 27 -1 23 15 -38 -41 0 -4 -12 32 47 -2 -16 4 -22 -45 -1 36 10 10 35 4 -45 -23 4 -19 -7 43 36 -9 -2 3 -37 -41 13 20 1 25 40 -12 -38 -7 -9 -32 8 47 19 -3 13 -3 -48 -28 15 5 -1 41 33 -20 -25 -4 -25 -32 20 42 5 8 23 -17 -53 -13 9 -9 9 49 22 -25 -10 -4 -40 -24 32 26 4 24 23 -29 -43 -1 -4 -16 26 51 7 -16 4 -15 -47 -13 29 11 7 39 16 -40 -29 -1 -18 -16 37 43 -2 -2 12 -30 -47 -1 19 -2 20 46 3 -36 -15 -7 -33 -9 44 30 0 16 9 -42 -40 8 6 -5 29 44 -8 -28 -3 -18 -40 4 41 15 6 27 2 -47 -27 7 -9 -1 43 36 -12 -11 2 -32 -39 12 31 3 17 34 -9 -44 -14 -1 -21 7 50 25 -11 5 0 -44 -33 18 18 1 32 34 -19 -34 -6 -13 -29 15 48 12 -3 17 -9 -51 -24 16 3 3 41 29 -22 -22 -2 -27 -29 23 41 7 10 24 -17 -50 -13 8 -8 10 48 18 -22 -10 -5 -38 -25 28 28 3 22 25 -27 -43 -5 -2 -17 23 50 12 -16 4 -12 -48 -18 26 15 7 34 21 -33 -31 -2 -17 -19 30 44 6 -4 12 -20 -51 -10 22 4 11 43 14 -32 -20 -5 -29 -20 35 36 1 10 17 -28 -47 -3 13 -5 22 49 9 -27 -8 -10 -38 -14 38 27 2 25 15 -35 -39 1 -2 -12 28 47 4 -20 3 -18 -47 -8 32 15 9 33 13 -37 -31 0 -13 -13 35 44 -1 -7 9 -27 -46 -3 22 6 13 41 9 -36 -21 -4 -27 -13 39 34 -2 7 11 -34 -44 0 15 -2 24 45 5 -31 -12 -10 -37 -9 41 28 1 19 11 -38 -40 1 3 -8 31 46 1 -23 -3 -17 -44 -6 36 16 7 31 11 -40 -32 2 -8 -10 34 44 -2 -11 4 -25 -46 -1 29 10 12 39 6 -37 -23 -1 -20 -11 38 37 -2 0 9 -30 -46 -1 20 2 19 43 6 -34 -14 -8 -32 -12 39 31 1 14 11 -33 -41 1 9 -4 25 46 3 -26 -7 -14 -40 -9 36 24 3 25 13 -38 -37 -1 -2 -10 29 45 3 -15 -1 -18 -43 -8 31 15 7 33 13 -35 -32 -1 -14 -12 31 44 3 -7 6 -22 -47 -7 24 10 12 39 14 -36 -24 -2 -23 -16 33 39 4 3 12 -27 -47 -7 14 -1 16 43 16 -28 -16 -6 -32 -20 32 34 4 12 19 -27 -46 -9 7 -7 19 46 15 -22 -8 -10 -39 -20 29 25 3 20 22 -27 -43 -7 -3 -15 20 51 14 -15 3 -12 -44 -23 25 18 7 31 27 -25 -37 -9 -13 -24 19 48 14 -8 10 -9 -48 -22 17 12 5 37 30 -22 -27 -7 -21 -27 18 43 14 2 19 -11 -48 -23 11 -1 4 43 32 -16 -21 -4 -29 -34 14 38 13 11 29 -8 -47 -23 4 -9 3 44 33 -10 -9 -1 -30 -38 10 31 10 15 32 -6 -43 -20 0 -18 -1 44 34 -4 -3 2 -36 -41 6 24 6 21 37 -1 -36 -18 -7 -25 -4 41 31 1 7 6 -35 -41 2 14 0 23 43 5 -30 -11 -11 -35 -10 35 30 4 16 13 -33 -42 -4 1 -7 24 47 9 -22 -8 -12 -41 -17 30 25 7 24 19 -30 -42 -5 -3 -13 21 48 13 -13 0 -12 -46 -24 21 19 7 31 24 -23 -36 -9 -12 -21 16 46 16 -4 9 -8 -44 -27 16 11 3 34 31 -15 -33 -10 -17 -30 11 43 21 1 17 -3 -44 -30 6 2 1 37 38 -9 -22 -7 -21 -35 3 38 18 6 24 2 -41 -33 1 -6 -5 35 41 -1 -14 0 -22 -42 -6 33 14 10 32 10 -36 -31 -4 -15 -13 30 43 4 -7 4 -20 -46 -12 23 10 11 37 20 -27 -29 -7 -21 -19 25 43 12 1 14 -16 -48 -21 13 3 8 39 28 -19 -22 -8 -26 -29 15 40 14 8 22 -9 -46 -25 6 -2 5 43 35 -9 -19 -5 -26 -37 6 34 12 10 28 1 -39 -27 -2 -12 -3 35 38 0 -11 0 -25 -43 -4 25 12 12 34 11 -33 -29 -7 -19 -15 31 43 8 -2 6 -21 -45 -14 16 7 12 41 23 -25 -25 -10 -25 -25 20 39 12 5 16 -14 -44 -21 9 -1 7 39 33 -15 -20 -6 -27 -32 12 37 14 8 23 -3 -44 -28 1 -5 0 38 39 -5 -14 -3 -25 -39 -2 31 17 12 30 9 -36 -30 -4 -12 -9 32 43 5 -8 4 -21 -44 -14 20 11 11 35 21 -26 -29 -8 -19 -22 21 43 13 1 10 -12 -44 -23 16 8 7 38 32 -16 -28 -8 -22 -31 8 37 19 6 20 -1 -40 -32 2 0 -2 32 39 -1 -22 -6 -20 -39 -4 33 19 10 25 10 -35 -37 -6 -6 -12 26 45 12 -11 -1 -15 -42 -20 22 17 9 32 26 -21 -36 -11 -10 -20 13 46 20 -3 9 -7 -42 -30 9 13 3 30 34 -8 -30 -14 -16 -31 2 40 25 4 15 4 -35 -38 -3 5 -2 26 44 9 -23 -13 -11 -33 -16 30 28 8 19 17 -27 -43 -11 0 -9 14 44 21 -12 -9 -9 -38 -28 15 28 10 21 26 -10 -41 -19 -5 -18 1 42 32 -3 -3 -1 -34 -39 -1 20 8 19 36 8 -33 -23 -10 -23 -12 32 35 6 3 11 -21 -45 -13 13 3 14 42 21 -19 -21 -9 -25 -26 15 38 16 10 21 -9 -43 -25 3 -1 3 38 37 -4 -18 -6 -24 -38 -1 33 17 11 25 8 -34 -34 -5 -8 -9 28 44 8 -10 -2 -16 -43 -19 21 17 10 30 23 -22 -34 -13 -12 -21 13 42 24 -3 5 -5 -41 -33 6 14 7 28 37 -3 -30 -16 -14 -31 -4 36 31 5 11 7 -30 -40 -9 8 -1 21 42 13 -21 -16 -11 -32 -21 23 33 12 16 21 -12 -43 -19 1 -8 7 41 31 -8 -11 -2 -28 -39 4 27 15 15 29 4 -39 -30 -6 -14 -8 34 40 5 -4 1 -19 -43 -15 18 13 11 33 23 -21 -30 -11 -16 -24 14 42 20 3 11 -5 -42 -29 6 9 4 31 37 -1 -28 -11 -16 -32 -5 34 27 7 13 7 -30 -41 -11 2 -5 18 43 18 -17 -13 -10 -35 -27 19 28 10 20 23 -9 -40 -21 -3 -11 3 41 35 -3 -7 -3 -28 -39 -3 24 15 16 33 10 -30 -28 -9 -16 -12 25 41 12 0 5 -16 -42 -21 14 10 10 32 30 -13 -30 -13 -18 -29 5 40 24 5 14 1 -37 -38 -3 6 2 25 39 7 -21 -13 -13 -34 -16 25 31 11 17 18 -19 -41 -17 -1 -10 11 40 27 -6 -11 -8 -32 -35 3 28 14 18 29 3 -35 -29 -8 -14 -8 30 40 7 -6 0 -18 -42 -16 18 15 11 31 24 -19 -32 -12 -18 -22 10 41 23 2 8 -2 -38 -35 1 12 6 27 40 4 -25 -17 -13 -31 -13 30 32 10 13 13 -21 -45 -16 4 -2 13 43 28 -10 -16 -8 -29 -32 7 33 16 15 27 3 -37 -29 -5 -10 -5 29 41 8 -10 -2 -20 -41 -17 18 19 12 27 24 -18 -33 -15 -12 -19 10 41 26 0 5 -4 -36 -38 0 15 8 23 38 8 -30 -21 -15 -27 -14 25 35 11 8 13 -18 -43 -20 5 2 9 37 30 -6 -19 -12 -22 -30 3 32 21 8 21 3 -35 -36 -7 -4 -6 26 43 14 -13 -5 -15 -38 -24 16 24 13 22 23 -12 -39 -20 -9 -15 2 37 34 1 -4 -3 -29 -39 -6 21 10 16 35 14 -24 -28 -12 -20 -18 20 40 17 4 8 -10 -41 -30 5 8 6 31 36 -2 -24 -14 -15 -32 -6 33 30 10 14 9 -27 -39 -12 1 -2 14 40 23 -12 -14 -10 -30 -32 9 29 14 15 26 1 -35 -28 -6 -9 -5 29 41 9 -9 -2 -19 -40 -19 21 19 14 29 25 -15 -35 -17 -10 -19 6 39 28 4 3 -3 -34 -39 -5 15 8 20 34 13 -24 -21 -13 -23 -18 21 37 17 6 13 -12 -40 -28 2 4 7 31 37 0 -21 -13 -20 -34 -8 29 27 11 18 12 -23 -38 -14 -1 -7 16 42 26 -7 -10 -10 -30 -32 7 26 16 18 28 4 -32 -30 -8 -15 -7 28 40 15 -4 -1 -15 -40 -23 14 16 14 27 28 -10 -31 -18 -15 -22 -1 36 32 8 6 2 -29 -42 -12 11 6 15 39 22 -17 -22 -12 -26 -23 13 36 20 11 15 -3 -37 -32 -3 0 2 28 39 10 -16 -11 -15 -36 -18 19 27 14 22 19 -14 -39 -20 -5 -10 4 38 33 0 -5 -6 -28 -39 -8 22 18 16 30 17 -23 -34 -13 -13 -16 16 42 22 0 2 -8 -36 -35 0 12 9 23 35 6 -26 -19 -14 -25 -14 24 36 15 8 11 -15 -41 -25 3 2 9 36 35 -2 -21 -12 -21 -32 -7 29 28 13 20 12 -24 -39 -14 -1 -4 14 42 25 -7 -10 -11 -33 -32 2 25 18 16 28 6 -28 -31 -13 -13 -8 25 42 18 0 -1 -14 -38 -29 9 18 11 26 31 -3 -31 -22 -15 -21 -5 30 35 10 5 7 -22 -40 -19 7 6 11 36 28 -9 -23 -16 -22 -29 0 31 25 10 15 4 -28 -38 -14 1 -1 18 42 21 -10 -14 -14 -31 -28 7 28 17 16 24 2 -32 -31 -8 -8 -3 25 41 16 -8 -5 -15 -36 -26 12 22 15 24 28 -4 -33 -23 -12 -18 -3 31 37 10 0 2 -22 -42 -18 10 11 13 34 27 -10 -27 -17 -17 -26 2 34 27 10 10 4 -29 -38 -13 4 3 18 40 23 -12 -19 -13 -27 -29 8 32 20 13 19 4 -32 -35 -9 -4 -1 23 40 17 -9 -9 -13 -34 -28 11 26 15 18 27 -2 -33 -27 -9 -13 -6 28 39 11 -3 -1 -16 -39 -25 11 16 13 26 28 -7 -31 -20 -14 -23 -3 34 33 11 7 4 -22 -42 -18 6 6 12 35 29 -9 -24 -15 -23 -28 2 33 29 11 16 6 -28 -39 -14 1 -1 17 38 25 -8 -14 -13 -29 -30 2 28 19 14 22 6 -32 -32 -13 -6 -6 21 42 20 -3 -6 -13 -35 -29 6 22 15 19 31 4 -30 -27 -13 -17 -9 25 39 17 1 2 -14 -37 -29 5 13 12 28 33 1 -24 -20 -17 -25 -10 24 32 15 9 10 -16 -40 -24 2 5 11 35 33 1 -19 -15 -22 -31 -11 25 28 15 18 14 -18 -38 -22 -4 -4 10 35 31 2 -10 -10 -24 -36 -8 22 20 17 25 16 -19 -36 -19 -11 -12 11 39 28 4 -3 -6 -28 -39 -7 16 14 19 32 18 -20 -28 -17 -18 -18 12 38 26 7 8 -6 -32 -36 -12 10 9 21 38 18 -16 -21 -16 -25 -23 10 34 23 13 15 -2 -32 -33 -9 -1 1 23 39 16 -11 -14 -16 -31 -26 11 28 19 18 22 0 -31 -30 -13 -8 -3 25 40 17 -4 -5 -16 -36 -28 8 21 16 23 28 2 -30 -26 -14 -16 -8 24 39 16 1 1 -13 -38 -26 4 14 13 29 32 2 -25 -22 -17 -25 -10 24 35 17 9 10 -15 -39 -26 -2 3 9 30 34 5 -18 -17 -18 -30 -14 21 28 16 16 15 -12 -35 -26 -6 -6 5 32 38 10 -12 -10 -22 -36 -17 16 22 16 25 23 -10 -33 -23 -11 -12 0 32 35 12 -1 -4 -21 -39 -21 10 16 16 30 27 -7 -28 -21 -15 -21 -4 29 32 14 7 3 -20 -39 -21 5 8 15 32 32 -1 -22 -18 -19 -27 -8 25 31 15 14 9 -17 -37 -22 -3 0 10 33 34 3 -12 -13 -22 -32 -11 22 24 17 22 14 -15 -38 -22 -9 -8 7 35 35 8 -5 -7 -21 -36 -16 16 19 17 27 24 -9 -30 -22 -15 -17 2 33 34 11 1 -2 -23 -38 -19 7 12 15 30 27 -5 -26 -18 -19 -24 -6 27 32 14 11 6 -18 -39 -23 0 3 12 32 32 4 -19 -16 -22 -31 -10 23 29 16 15 14 -11 -37 -25 -8 -4 7 32 34 6 -10 -10 -21 -36 -18 16 25 16 24 20 -9 -33 -27 -14 -12 2 30 36 14 -2 -3 -19 -37 -21 9 16 14 29 27 -2 -27 -24 -17 -21 -8 24 34 16 6 4 -17 -37 -26 1 8 12 29 33 5 -19 -20 -17 -28 -14 19 33 17 14 11 -10 -36 -29 -6 -3 6 27 37 12 -10 -15 -19 -32 -21 12 28 19 19 21 -3 -30 -32 -12 -7 -2 24 39 19 -4 -9 -16 -34 -27 3 19 18 24 27 6 -28 -29 -15 -15 -10 18 37 23 4 1 -11 -33 -32 -7 12 10 23 33 14 -20 -24 -18 -23 -18 10 34 27 12 9 -3 -30 -36 -13 2 7 19 37 23 -9 -19 -17 -27 -27 0 30 23 16 18 7 -25 -36 -19 -6 -2 16 36 28 2 -11 -13 -28 -33 -8 20 22 18 24 15 -16 -33 -23 -13 -11 4 34 31 11 1 -6 -24 -38 -18 9 17 17 28 26 -8 -28 -22 -17 -20 -3 28 34 18 7 3 -17 -37 -27 2 9 14 30 31 7 -21 -19 -19 -26 -13 19 33 21 14 12 -10 -35 -30 -9 0 6 26 36 14 -10 -14 -18 -31 -23 7 24 20 20 22 2 -28 -32 -16 -9 -4 20 38 23 -2 -7 -13 -30 -30 -4 19 19 21 30 11 -19 -29 -19 -16 -12 9 34 29 10 1 -6 -30 -36 -14 9 12 17 33 22 -10 -25 -21 -19 -22 0 27 32 16 10 6 -21 -37 -22 -1 4 12 34 33 6 -17 -17 -21 -31 -13 18 28 19 18 15 -10 -35 -30 -11 -4 4 27 35 16 -6 -11 -19 -32 -25 5 22 19 22 24 2 -29 -31 -16 -13 -6 16 36 23 3 -1 -10 -33 -33 -7 15 15 21 31 16 -16 -27 -21 -19 -17 7 34 30 12 7 -3 -27 -37 -16 4 10 18 35 26 -4 -21 -21 -22 -26 -6 23 31 20 12 10 -16 -37 -26 -6 0 9 30 34 11 -12 -14 -19 -31 -19 12 26 18 19 19 -1 -29 -29 -15 -8 -2 24 37 22 1 -4 -14 -32 -30 0 18 18 20 27 11 -19 -29 -22 -17 -13 11 34 29 9 2 -4 -26 -36 -15 7 11 17 30 24 -4 -24 -19 -22 -21 -5 24 32 18 11 6 -18 -37 -27 -6 6 11 30 33 9 -13 -17 -23 -30 -20 12 28 20 18 17 -4 -31 -34 -13 -6 0 22 37 23 0 -12 -14 -30 -29 -4 19 23 21 24 13 -17 -32 -20 -12 -11 11 32 30 11 -2 -6 -26 -38 -20 8 16 17 27 24 -2 -24 -23 -18 -18 -6 24 36 19 8 4 -12 -36 -31 -5 9 11 26 34 15 -13 -22 -19 -25 -20 7 31 25 16 13 0 -26 -36 -17 -2 3 16 37 26 1 -13 -16 -25 -31 -11 20 27 20 20 13 -13 -33 -26 -14 -7 5 30 35 16 -2 -8 -19 -33 -25 5 20 19 24 27 5 -24 -28 -18 -16 -9 16 35 24 8 4 -8 -30 -34 -12 8 13 18 32 22 -6 -24 -21 -21 -22 -1 25 32 18 10 4 -17 -35 -26 -5 4 11 29 35 9 -13 -18 -21 -28 -18 11 28 22 17 18 -2 -30 -32 -17 -6 1 21 36 25 0 -11 -16 -29 -31 -6 18 21 20 23 13 -14 -31 -23 -16 -11 3 31 34 16 1 -5 -21 -36 -26 2 16 17 26 30 4 -23 -26 -21 -19 -12 15 34 25 9 5 -7 -30 -34 -13 5 10 21 33 25 -5 -19 -19 -23 -23 -3 25 32 19 16 8 -15 -35 -28 -7 0 9 29 34 12 -10 -15 -19 -30 -21 5 25 22 19 19 2 -25 -31 -20 -9 -4 17 35 29 4 -5 -11 -25 -32 -13 12 20 19 25 20 -8 -28 -26 -19 -16 -1 28 36 19 4 0 -15 -34 -28 -4 13 15 24 33 13 -14 -24 -19 -22 -19 8 32 29 16 11 0 -24 -36 -24 -2 7 17 33 30 6 -13 -18 -22 -27 -13 17 28 22 19 15 -6 -29 -31 -15 -6 2 23 36 24 -2 -10 -16 -28 -31 -6 18 24 21 23 13 -15 -33 -24 -14 -11 7 31 34 15 0 -7 -21 -33 -25 1 15 19 28 30 7 -21 -25 -20 -17 -13 13 34 26 13 3 -7 -28 -36 -19 3 8 17 32 25 -1 -20 -21 -21 -25 -10 20 30 22 15 10 -8 -33 -32 -10 -1 8 26 35 19 -4 -14 -19 -28 -26 -2 21 25 23 22 9 -18 -32 -24 -12 -7 9 32 35 15 -3 -9 -23 -33 -24 3 20 20 25 25 5 -22 -28 -20 -17 -10 15 33 28 11 2 -8 -27 -35 -16 4 12 19 30 22 -1 -21 -24 -22 -22 -8 21 32 21 12 8 -11 -32 -32 -11 3 9 23 35 20 -6 -18 -19 -27 -24 -3 22 27 19 19 9 -16 -33 -27 -9 -2 6 28 35 17 -6 -13 -21 -33 -25 2 21 22 22 22 7 -22 -30 -22 -14 -8 11 33 30 13 1 -6 -25 -35 -21 4 15 22 27 26 3 -21 -26 -19 -19 -9 15 32 28 11 6 -8 -30 -35 -18 2 11 20 30 23 -1 -18 -23 -21 -24 -9 17 28 23 15 9 -9 -32 -31 -13 -2 8 23 34 22 -3 -14 -18 -28 -27 -3 18 25 20 21 12 -13 -32 -27 -15 -8 5 26 35 18 1 -10 -20 -32 -28 -3 16 20 23 27 12 -16 -29 -24 -18 -12 8 30 32 15 5 -4 -22 -34 -24 0 11 16 26 30 9 -17 -24 -22 -20 -15 9 31 28 16 11 -3 -25 -35 -21 -2 6 17 31 30 6 -14 -19 -24 -28 -16 10 28 25 20 16 -3 -27 -31 -20 -8 0 17 35 30 7 -9 -15 -25 -32 -14 12 25 21 26 20 -3 -27 -30 -19 -13 -2 21 35 24 8 -2 -13 -30 -33 -12 10 18 21 28 20 -5 -25 -25 -20 -17 -4 24 34 24 10 3 -14 -31 -34 -12 4 11 22 32 20 -5 -21 -21 -25 -24 -4 22 29 22 16 8 -14 -32 -29 -12 -1 8 24 33 21 -4 -17 -20 -27 -26 -4 20 26 22 21 11 -12 -31 -27 -14 -7 6 27 34 18 -1 -8 -20 -32 -26 -4 15 21 24 26 10 -14 -28 -26 -19 -13 5 27 32 18 5 -2 -19 -35 -28 -6 11 18 25 32 15 -12 -23 -23 -24 -17 4 26 28 17 12 2 -19 -34 -27 -8 5 15 28 31 17 -10 -18 -22 -27 -22 3 24 24 20 16 4 -18 -34 -25 -11 -4 10 30 34 16 -5 -13 -21 -31 -25 1 18 24 24 24 8 -18 -29 -23 -18 -8 9 30 34 16 1 -7 -22 -35 -25 -2 14 19 26 28 12 -14 -26 -24 -20 -14 6 29 32 18 7 -3 -19 -34 -24 -4 8 16 27 30 14 -13 -22 -21 -24 -18 4 26 26 21 14 2 -19 -31 -24 -10 4 13 30 33 16 -7 -16 -22 -28 -22 3 22 24 23 21 8 -19 -31 -24 -14 -7 10 29 31 17 -1 -12 -21 -31 -26 -4 17 21 22 27 11 -16 -28 -26 -19 -11 6 27 31 17 5 -2 -18 -33 -28 -6 9 16 26 31 16 -9 -24 -24 -23 -16 2 24 31 20 13 4 -17 -34 -27 -11 3 12 27 34 18 -6 -17 -21 -26 -24 -2 22 27 22 18 9 -14 -32 -28 -15 -3 7 27 34 21 -1 -10 -18 -28 -29 -6 15 23 23 21 16 -9 -29 -28 -19 -12 2 26 34 23 7 -5 -16 -31 -31 -11 11 18 23 27 21 -5 -23 -27 -24 -18 -4 21 32 23 12 3 -11 -29 -33 -16 2 13 24 32 24 0 -19 -23 -24 -25 -8 17 29 25 17 11 -5 -26 -32 -21 -6 5 18 30 28 7 -10 -20 -26 -27 -15 8 25 25 22 18 0 -25 -31 -24 -13 -3 13 32 30 11 -2 -11 -23 -31 -20 5 18 20 25 24 3 -19 -27 -23 -18 -9 10 30 31 17 5 -7 -20 -33 -25 -4 11 19 28 29 11 -10 -25 -25 -23 -17 3 26 29 21 13 2 -17 -33 -29 -10 2 12 27 31 18 -4 -17 -23 -29 -25 -4 19 27 20 19 9 -11 -31 -28 -15 -6 6 23 35 22 2 -9 -18 -27 -31 -12 13 23 25 25 18 -4 -26 -28 -21 -12 -1 18 35 25 10 -1 -12 -27 -33 -17 5 17 23 27 25 5 -19 -26 -24 -20 -10 12 30 30 18 7 -7 -23 -36 -22 -4 9 19 29 28 11 -12 -22 -26 -24 -17 4 25 27 21 14 3 -19 -32 -27 -12 1 12 25 34 18 -4 -15 -22 -28 -26 -5 18 26 23 23 11 -11 -28 -28 -19 -9 6 22 34 24 7 -6 -15 -29 -30 -14 8 20 22 27 19 -2 -23 -28 -22 -16 -5 16 33 30 15 2 -11 -25 -33 -22 1 11 18 28 26 7 -14 -25 -22 -24 -13 7 27 30 19 12 0 -19 -34 -27 -8 4 15 25 32 15 -4 -19 -22 -26 -23 -2 21 26 23 18 10 -13 -30 -30 -16 -1 6 22 33 22 6 -10 -18 -26 -28 -9 9 24 26 24 17 -3 -23 -30 -21 -15 -2 17 32 30 12 -1 -11 -26 -32 -22 1 15 21 27 25 8 -16 -27 -24 -23 -12 8 28 31 20 10 -2 -21 -31 -26 -10 5 15 26 30 18 -5 -21 -24 -26 -23 -4 18 28 24 16 8 -11 -30 -30 -18 -4 5 20 33 26 7 -9 -17 -26 -30 -16 9 22 24 23 18 2 -24 -33 -24 -13 -2 14 28 31 17 -2 -11 -24 -30 -25 -3 14 21 23 27 13 -13 -29 -27 -22 -13 3 23 35 23 8 -2 -16 -29 -31 -15 5 16 21 29 23 1 -20 -25 -21 -23 -10 15 30 28 18 9 -5 -25 -35 -22 -7 6 18 29 31 13 -9 -19 -24 -27 -20 0 22 27 23 18 7 -17 -29 -29 -15 -4 9 25 32 22 2 -12 -19 -27 -30 -12 11 22 24 25 18 -2 -24 -29 -22 -16 -3 16 32 29 16 2 -10 -24 -32 -22 -1 14 21 26 26 10 -12 -26 -26 -21 -14 4 25 32 24 11 0 -16 -31 -29 -15 2 13 26 31 23 0 -17 -23 -25 -24 -11 13 29 27 19 13 -5 -25 -33 -23 -8 4 17 29 28 14 -6 -16 -25 -28 -20 -1 21 27 24 20 10 -13 -30 -30 -19 -8 7 22 33 23 8 -7 -16 -27 -31 -14 8 20 24 27 21 0 -20 -28 -25 -18 -7 13 29 30 16 6 -8 -23 -33 -25 -6 8 20 27 28 14 -8 -23 -24 -25 -20 0 20 30 23 14 5 -11 -28 -31 -17 -1 9 22 34 26 7 -11 -20 -24 -28 -17 8 25 26 23 15 3 -19 -30 -26 -15 -2 11 28 33 21 0 -13 -20 -30 -28 -8 12 22 25 25 13 -6 -25 -28 -22 -15 -2 17 33 29 15 0 -9 -25 -31 -23 -2 13 21 28 26 9 -13 -26 -26 -21 -14 3 23 32 24 10 1 -17 -31 -29 -16 3 12 22 31 22 5 -15 -24 -24 -25 -12 11 26 27 22 13 -2 -19 -32 -28 -10 -1 15 28 32 18 -1 -13 -24 -29 -27 -6 15 24 26 23 11 -6 -26 -28 -23 -12 -1 18 31 29 13 -2 -13 -24 -31 -21 1 15 23 26 24 11 -12 -27 -29 -22 -13 3 22 33 25 11 -2 -16 -28 -31 -16 2 15 23 30 24 7 -16 -23 -24 -24 -14 8 25 30 20 12 0 -20 -32 -29 -12 2 13 26 33 20 0 -14 -21 -26 -23 -9 16 26 26 21 12 -5 -26 -32 -23 -11 2 14 29 32 15 -1 -15 -24 -31 -24 -4 14 25 26 23 12 -10 -27 -28 -20 -14 2 19 33 27 14 -2 -13 -26 -31 -22 -1 15 22 28 27 10 -11 -27 -27 -23 -15 2 22 29 23 13 1 -14 -29 -30 -16 1 11 22 30 25 6 -15 -24 -26 -24 -14 7 23 29 23 15 1 -18 -30 -29 -16 1 12 25 32 23 2 -12 -21 -29 -27 -13 10 23 26 25 16 -2 -21 -31 -25 -15 -4 13 29 31 18 4 -10 -21 -29 -28 -8 10 21 25 25 17 -2 -24 -29 -25 -14 -2 17 31 28 15 5 -9 -24 -33 -24 -6 10 19 27 31 15 -7 -21 -25 -24 -19 -3 19 31 26 17 8 -8 -26 -33 -21 -6 6 20 30 31 14 -6 -21 -25 -29 -21 -1 19 27 24 20 9 -10 -29 -30 -19 -7 5 20 33 27 10 -6 -16 -26 -31 -19 1 19 27 26 24 9 -12 -28 -29 -22 -11 3 23 34 26 11 -3 -13 -26 -30 -18 2 16 22 26 24 8 -11 -25 -28 -23 -15 5 25 29 25 12 -1 -16 -30 -32 -17 -1 11 21 30 24 6 -13 -23 -27 -24 -15 4 22 26 24 16 0 -16 -29 -29 -17 -3 9 23 32 25 6 -10 -21 -28 -29 -16 5 23 26 25 18 5 -15 -30 -28 -18 -7 9 24 33 25 7 -6 -19 -29 -31 -16 7 19 23 27 22 2 -14 -28 -27 -22 -8 9 26 33 24 9 -3 -18 -30 -28 -15 4 14 24 27 24 3 -15 -26 -27 -23 -11 7 25 29 22 12 -1 -19 -31 -26 -14 0 11 24 31 24 6 -11 -22 -26 -27 -14 6 25 26 24 15 3 -17 -31 -28 -18 -5 8 26 33 24 6 -9 -18 -28 -28 -15 5 19 26 27 20 5 -16 -28 -27 -19 -8 9 27 33 22 10 -5 -19 -30 -30 -16 4 17 23 27 23 6 -14 -26 -28 -21 -13 4 24 31 26 13 1 -19 -32 -29 -17 1 13 24 31 24 8 -12 -24 -26 -27 -15 4 23 30 23 16 5 -14 -28 -29 -19 -5 7 23 32 26 8 -7 -20 -27 -28 -17 2 19 26 24 20 8 -13 -27 -28 -20 -9 3 22 32 27 13 -3 -16 -26 -31 -20 -1 15 24 27 24 12 -10 -26 -29 -22 -13 1 19 32 29 17 2 -12 -26 -31 -23 -5 11 21 29 26 14 -7 -21 -25 -26 -18 -2 17 28 27 17 8 -9 -25 -32 -23 -7 7 20 27 30 15 -3 -17 -25 -28 -22 -7 16 27 27 22 12 -6 -23 -30 -24 -13 2 16 28 29 20 2 -12 -22 -30 -24 -9 11 22 27 25 15 -3 -20 -29 -26 -16 -8 13 28 30 21 6 -6 -20 -32 -27 -12 6 18 25 27 22 2 -19 -24 -27 -21 -10 6 24 31 22 11 -3 -17 -29 -31 -18 1 13 25 31 25 9 -12 -22 -28 -28 -15 3 24 28 26 17 5 -13 -29 -32 -21 -5 9 22 31 28 12 -4 -19 -26 -29 -21 0 17 26 28 22 11 -7 -25 -29 -22 -12 2 18 30 28 17 -1 -12 -23 -30 -23 -7 12 22 26 27 17 -4 -21 -27 -24 -17 -4 13 29 31 19 6 -6 -22 -32 -27 -11 6 17 26 30 22 2 -16 -26 -29 -24 -12 9 25 29 25 14 0 -19 -28 -29 -17 -1 10 26 30 26 8 -11 -23 -27 -28 -19 2 20 28 27 19 7 -11 -28 -29 -22 -8 6 20 32 28 14 -4 -16 -27 -28 -21 -4 16 25 28 23 13 -6 -24 -28 -23 -17 -2 17 29 30 20 3 -9 -23 -30 -26 -11 7 20 26 27 20 -1 -19 -27 -26 -21 -8 8 25 30 25 11 -3 -20 -32 -28 -16 -1 14 26 30 24 5 -11 -23 -28 -26 -17 5 21 27 27 19 5 -13 -29 -31 -21 -7 7 20 31 28 15 -4 -16 -26 -30 -23 -5 15 25 27 25 12 -2 -23 -30 -25 -15 -3 14 28 30 21 5 -9 -20 -29 -27 -11 5 20 25 28 19 3 -17 -24 -28 -22 -10 8 24 30 24 13 -1 -18 -27 -30 -18 -3 14 22 29 25 10 -8 -24 -25 -26 -16 -2 18 30 29 16 6 -8 -27 -29 -24 -10 5 17 28 30 18 0 -16 -24 -29 -25 -11 9 24 27 26 14 -1 -19 -27 -29 -17 -4 10 25 32 25 8 -8 -20 -27 -28 -18 1 16 25 27 22 8 -11 -27 -30 -24 -13 1 20 32 30 16 4 -13 -24 -31 -24 -8 10 21 27 27 16 0 -19 -25 -26 -22 -7 12 26 31 22 11 -1 -20 -29 -29 -15 -3 13 24 30 22 10 -10 -22 -26 -25 -17 2 19 29 26 19 8 -11 -25 -32 -25 -8 4 19 30 31 18 0 -16 -27 -30 -23 -11 11 24 28 24 15 0 -19 -28 -28 -17 -6 8 25 32 24 8 -7 -19 -28 -29 -20 0 15 25 27 25 8 -10 -23 -28 -25 -15 -1 19 32 29 18 5 -10 -25 -31 -25 -9 8 19 27 29 20 1 -18 -26 -26 -22 -9 10 23 30 24 14 1 -17 -30 -32 -20 -3 9 23 31 28 14 -6 -19 -25 -27 -20 -3 16 27 28 24 12 -7 -24 -31 -25 -13 -2 13 29 30 22 4 -10 -21 -27 -27 -14 5 20 27 28 19 5 -15 -26 -30 -21 -11 5 21 31 29 17 2 -13 -27 -30 -21 -7 12 20 27 27 16 -2 -19 -25 -28 -18 -7 9 27 30 24 11 -3 -18 -29 -31 -18 -2 11 23 30 24 10 -7 -23 -25 -28 -19 -1 20 27 27 21 10 -9 -25 -31 -24 -13 3 15 28 31 19 4 -13 -24 -30 -27 -14 6 22 28 26 19 5 -13 -28 -31 -22 -10 5 21 31 27 14 1 -15 -26 -31 -22 -7 10 22 28 26 16 0 -19 -29 -28 -20 -7 9 26 30 23 13 -3 -17 -28 -30 -20 -3 13 23 30 28 11 -8 -22 -27 -25 -19 -3 16 28 29 21 7 -5 -22 -32 -24 -14 1 16 27 30 21 6 -11 -21 -28 -26 -14 3 19 27 29 20 7 -11 -29 -29 -24 -12 2 18 30 29 18 2 -14 -24 -29 -26 -12 5 21 27 27 18 3 -17 -28 -28 -23 -9 8 22 32 27 15 -1 -13 -26 -30 -22 -5 11 20 28 27 16 -2 -17 -28 -28 -19 -8 7 25 30 22 15 -4 -18 -28 -31 -20 -2 11 22 30 25 13 -7 -19 -26 -28 -20 -3 14 26 28 21 11 -4 -20 -30 -27 -17 -1 12 27 30 23 10 -8 -20 -27 -27 -17 0 18 26 28 22 8 -8 -24 -30 -25 -15 -1 18 30 32 22 6 -9 -22 -29 -29 -16 3 18 26 26 23 6 -11 -26 -30 -25 -15 1 19 30 28 19 3 -8 -25 -30 -25 -12 4 18 26 27 22 3 -13 -25 -28 -25 -14 3 22 28 26 18 4 -11 -26 -31 -26 -9 4 19 29 30 18 1 -16 -24 -28 -24 -11 8 22 29 26 18 1 -14 -27 -30 -20 -9 6 21 30 28 16 -1 -15 -27 -29 -24 -10 10 24 28 28 19 3 -16 -27 -30 -22 -8 8 23 33 28 14 2 -14 -27 -31 -23 -7 8 21 28 29 18 0 -19 -27 -28 -22 -11 6 25 30 26 15 0 -14 -29 -31 -21 -6 10 21 29 26 17 -3 -18 -27 -29 -22 -8 11 26 29 24 16 0 -16 -29 -30 -18 -6 10 24 30 28 13 -2 -15 -26 -29 -23 -8 11 23 28 26 16 -1 -17 -30 -28 -20 -7 7 24 29 24 13 -2 -17 -25 -30 -22 -7 11 22 30 29 17 -3 -18 -28 -26 -20 -9 9 24 30 26 13 -1 -15 -28 -32 -22 -7 10 21 28 27 17 -1 -18 -26 -28 -22 -10 10 23 29 26 14 1 -16 -27 -31 -21 -8 7 20 29 28 18 -2 -15 -25 -28 -23 -10 10 22 29 27 16 3 -15 -26 -30 -20 -8 7 21 31 28 17 -1 -16 -25 -28 -25 -9 8 21 25 26 18 2 -14 -27 -29 -22 -10 5 21 31 28 17 2 -13 -24 -29 -26 -10 7 21 28 28 21 6 -14 -26 -27 -24 -14 3 20 28 27 16 3 -9 -25 -31 -25 -12 6 17 26 31 21 5 -13 -22 -29 -25 -14 5 19 29 28 21 7 -11 -24 -31 -27 -14 2 15 27 32 21 6 -10 -22 -29 -26 -16 1 18 26 27 23 9 -9 -24 -31 -25 -14 -2 14 26 31 23 8 -7 -19 -29 -29 -17 0 15 27 28 23 11 -8 -20 -29 -28 -19 -2 14 28 32 24 10 -2 -21 -28 -30 -20 -3 12 24 29 26 15 -5 -20 -27 -26 -20 -7 12 25 31 23 14 -2 -18 -28 -30 -20 -4 9 22 29 28 13 -2 -17 -26 -29 -24 -9 9 24 29 25 18 5 -16 -26 -30 -25 -12 5 20 31 27 18 2 -13 -23 -31 -27 -12 6 19 28 30 21 5 -12 -26 -29 -24 -11 2 18 29 28 20 6 -7 -22 -31 -28 -15 1 17 26 27 22 8 -9 -22 -30 -25 -18 -2 15 27 29 22 9 -7 -20 -30 -28 -18 -2 13 26 29 26 12 -7 -20 -28 -28 -22 -6 11 27 30 25 13 -1 -18 -30 -30 -21 -5 9 23 31 27 16 -2 -15 -26 -29 -25 -9 7 22 28 27 18 4 -13 -27 -30 -23 -11 4 19 30 29 21 5 -11 -22 -29 -27 -14 4 17 28 25 22 7 -9 -23 -29 -26 -18 -2 16 26 31 23 9 -6 -18 -30 -29 -17 -4 14 24 30 26 11 -4 -19 -27 -28 -21 -6 10 26 29 24 14 1 -16 -30 -30 -22 -7 8 20 31 27 17 -2 -14 -26 -28 -25 -13 6 23 28 27 20 6 -12 -25 -30 -24 -14 2 20 29 29 20 5 -11 -21 -29 -26 -15 1 17 26 29 24 10 -6 -23 -29 -27 -19 -3 13 26 31 26 12 -7 -18 -29 -29 -20 -6 12 23 28 28 17 0 -16 -28 -28 -21 -10 5 22 30 27 16 5 -13 -26 -32 -24 -10 6 20 28 29 22 6 -11 -22 -29 -24 -16 2 16 29 29 22 10 -6 -20 -30 -26 -16 -2 13 26 29 26 12 -4 -19 -28 -29 -22 -6 13 25 30 25 16 1 -16 -29 -30 -23 -10 7 23 31 29 20 2 -14 -24 -30 -26 -11 4 19 26 29 21 9 -9 -24 -29 -26 -16 -1 15 28 29 23 8 -7 -19 -30 -28 -18 -3 14 23 31 27 15 -4 -20 -25 -27 -21 -7 8 24 29 26 17 2 -14 -27 -32 -24 -11 4 17 27 28 22 3 -13 -23 -29 -26 -15 1 16 27 28 22 9 -6 -24 -30 -28 -18 -3 12 25 30 26 14 -2 -18 -29 -29 -23 -6 10 23 30 27 19 1 -16 -29 -27 -23 -10 4 19 30 28 19 5 -11 -22 -28 -26 -14 0 17 26 29 25 10 -6 -22 -28 -27 -18 -6 13 26 30 26 12 -3 -17 -28 -31 -23 -6 8 22 28 29 19 2 -13 -25 -27 -26 -13 3 19 26 28 22 8 -9 -23 -30 -26 -17 0 16 27 31 25 10 -6 -19 -27 -28 -20 -6 12 26 30 26 17 0 -17 -28 -29 -21 -11 4 19 30 30 17 5 -10 -24 -29 -27 -13 1 17 27 29 23 9 -8 -21 -28 -26 -19 -4 13 25 30 26 11 -3 -17 -29 -31 -23 -7 7 20 29 28 18 1 -13 -25 -29 -25 -13 2 18 27 28 21 8 -9 -22 -31 -28 -17 -1 13 25 30 25 13 -4 -18 -27 -29 -24 -8 10 24 29 26 17 4 -14 -27 -29 -23 -12 4 19 30 32 22 5 -12 -20 -31 -25 -17 -1 18 26 30 23 13 -5 -20 -28 -30 -20 -6 8 25 32 27 17 0 -14 -24 -30 -25 -14 6 18 27 30 22 9 -12 -22 -30 -26 -16 -2 15 27 28 22 10 -3 -18 -29 -28 -21 -6 9 23 29 28 17 1 -16 -25 -28 -26 -14 3 20 28 28 20 9 -9 -24 -32 -27 -15 -2 12 26 31 25 12 -5 -19 -27 -29 -24 -6 7 24 28 27 19 2 -13 -25 -31 -26 -14 4 16 29 29 21 9 -6 -20 -29 -29 -15 -5 14 24 30 26 13 -2 -20 -28 -28 -22 -10 7 21 29 26 19 4 -13 -23 -32 -27 -15 3 16 25 30 26 11 -5 -21 -28 -27 -22 -7 9 23 29 26 16 -1 -13 -28 -31 -26 -10 4 18 29 29 22 7 -10 -23 -28 -27 -17 -3 16 25 28 24 12 0 -16 -30 -30 -22 -8 6 20 29 29 19 3 -12 -22 -29 -26 -16 0 17 27 28 23 12 -6 -23 -28 -28 -20 -7 10 24 31 26 15 2 -15 -24 -30 -22 -12 7 18 30 28 20 8 -9 -21 -30 -29 -17 -4 13 26 30 26 14 -2 -16 -29 -30 -23 -8 4 21 28 28 17 3 -12 -24 -30 -26 -16 -1 17 25 28 24 10 -5 -19 -29 -30 -22 -8 10 20 31 28 17 3 -12 -23 -30 -26 -13 5 19 25 31 22 9 -7 -20 -29 -27 -19 -5 10 24 29 26 15 0 -14 -27 -30 -24 -12 5 20 27 29 22 6 -10 -22 -30 -27 -17 -1 13 27 29 26 13 -2 -17 -26 -31 -23 -8 6 20 28 27 22 6 -12 -23 -28 -27 -18 -3 15 26 30 24 14 -4 -18 -29 -30 -22 -10 6 21 30 30 20 5 -12 -25 -29 -27 -16 0 17 28 29 23 12 -5 -20 -29 -29 -21 -7 7 20 26 29 18 5 -12 -23 -30 -26 -17 2 18 27 30 22 11 -3 -20 -30 -29 -21 -7 7 22 31 30 17 5 -11 -25 -29 -28 -15 3 14 25 30 27 11 -6 -20 -28 -28 -20 -7 9 22 31 28 16 2 -13 -25 -31 -25 -11 3 16 28 29 25 12 -5 -19 -26 -27 -21 -8 7 24 31 27 19 4 -10 -26 -31 -25 -16 -1 16 26 31 24 11 -4 -19 -30 -27 -22 -7 9 23 27 28 21 3 -10 -25 -31 -26 -13 -1 16 26 30 25 10 -6 -19 -28 -29 -23 -8 9 22 27 27 20 5 -12 -25 -29 -26 -17 0 15 28 29 25 12 -3 -17 -29 -28 -23 -8 6 19 29 28 19 5 -10 -23 -29 -28 -16 0 13 27 29 25 15 0 -16 -27 -30 -23 -11 4 20 27 31 20 6 -9 -21 -30 -29 -18 -4 11 26 29 25 14 2 -17 -28 -31 -26 -10 4 20 29 30 21 8 -7 -21 -28 -28 -21 -7 10 23 29 25 16 2 -15 -28 -28 -24 -13 1 17 29 29 24 9 -6 -19 -28 -30 -22 -6 10 22 29 28 19 2 -12 -22 -30 -26 -18 -2 15 25 30 24 12 -2 -16 -27 -29 -22 -9 7 21 29 29 21 6 -11 -23 -30 -26 -18 -4 13 25 31 27 16 1 -17 -28 -30 -23 -11 3 18 27 30 23 9 -8 -22 -29 -29 -22 -5 10 24 30 28 18 3 -13 -25 -31 -25 -13 2 15 27 30 25 12 -2 -17 -28 -29 -22 -9 5 21 28 28 20 7 -9 -24 -30 -30 -18 -4 13 26 31 25 14 -1 -15 -27 -32 -25 -12 3 19 29 31 23 10 -7 -21 -30 -28 -21 -7 8 23 29 28 19 4 -10 -25 -29 -26 -15 1 14 26 29 25 12 -3 -17 -25 -29 -24 -10 5 22 28 29 24 10 -9 -22 -30 -28 -20 -5 10 26 31 27 16 2 -12 -24 -30 -27 -17 1 17 27 29 24 12 -2 -20 -30 -29 -23 -8 6 22 30 28 20 7 -10 -22 -31 -28 -18 -5 13 23 29 27 18 0 -16 -25 -31 -26 -15 3 17 29 31 21 11 -3 -18 -29 -29 -22 -8 8 20 28 29 18 7 -11 -24 -29 -28 -18 -4 12 25 28 28 16 0 -15 -26 -28 -25 -13 0 15 27 31 24 11 -5 -19 -27 -29 -23 -7 8 21 28 29 21 7 -8 -22 -29 -27 -18 -4 11 24 30 26 15 1 -14 -24 -29 -24 -15 1 17 26 30 24 13 -3 -18 -26 -30 -21 -10 5 20 29 29 22 7 -9 -22 -31 -31 -21 -6 10 24 30 28 19 4 -14 -25 -29 -27 -15 0 16 25 31 26 15 -1 -16 -26 -31 -23 -10 5 17 27 29 23 7 -7 -22 -28 -30 -20 -8 10 22 30 26 18 6 -11 -25 -31 -27 -17 -3 13 26 30 28 13 -2 -15 -26 -29 -25 -12 1 17 28 30 23 11 -4 -20 -30 -29 -21 -9 7 20 29 29 20 9 -9 -21 -29 -30 -20 -3 11 24 29 28 18 5 -13 -27 -30 -26 -16 -2 15 27 32 26 14 0 -17 -26 -30 -27 -14 4 18 26 30 24 10 -7 -21 -27 -28 -23 -9 7 22 28 29 21 7 -10 -23 -30 -27 -18 -4 11 24 31 27 17 3 -14 -26 -30 -27 -18 -1 14 25 31 26 14 -2 -15 -28 -31 -25 -13 2 17 26 30 24 11 -4 -17 -27 -30 -23 -10 5 20 27 31 21 9 -8 -22 -27 -32 -21 -7 11 24 29 28 19 4 -11 -23 -32 -26 -17 -2 12 23 28 27 16 0 -14 -26 -29 -28 -13 0 17 25 30 24 14 -4 -17 -27 -30 -25 -10 5 18 27 31 23 10 -6 -21 -27 -29 -22 -8 7 22 29 30 20 7 -11 -20 -30 -28 -19 -7 10 24 29 29 18 2 -12 -24 -29 -26 -16 -1 14 24 29 27 14 2 -16 -26 -28 -26 -14 -1 17 26 30 24 12 -3 -19 -26 -32 -24 -11 1 19 26 29 24 10 -6 -20 -29 -28 -23 -9 6 20 31 30 20 8 -8 -23 -27 -27 -20 -6 10 21 30 28 19 5 -10 -23 -28 -28 -18 -4 12 25 29 28 20 3 -13 -24 -30 -27 -15 -2 14 27 31 25 16 1 -14 -27 -31 -24 -14 1 17 25 31 24 15 -3 -16 -26 -28 -25 -11 4 15 27 29 23 8 -6 -19 -28 -30 -22 -9 4 22 28 28 22 11 -8 -21 -28 -29 -19 -8 7 22 29 28 19 6 -7 -20 -28 -31 -20 -6 9 21 28 29 20 6 -13 -25 -30 -28 -18 -5 13 25 30 29 16 2 -10 -25 -30 -28 -15 -2 15 26 32 27 16 2 -14 -26 -30 -25 -15 0 15 24 29 27 13 0 -16 -27 -32 -26 -14 1 17 26 30 24 13 -2 -15 -27 -32 -24 -11 3 18 28 30 26 11 -4 -19 -28 -31 -22 -10 6 20 27 30 20 7 -6 -20 -26 -29 -23 -10 7 19 29 29 21 8 -7 -22 -28 -28 -19 -7 9 22 28 29 22 5 -6 -20 -28 -29 -21 -4 10 21 29 28 20 5 -10 -22 -29 -28 -20 -6 11 23 29 28 19 6 -9 -25 -30 -28 -19 -3 9 25 33 26 18 3 -12 -23 -31 -26 -19 -4 12 23 29 26 17 3 -16 -24 -29 -25 -16 -4 13 26 31 28 16 1 -11 -27 -30 -26 -16 -2 14 23 29 27 17 -1 -16 -26 -30 -26 -16 0 14 29 29 28 14 -1 -13 -23 -31 -27 -14 0 15 25 29 27 15 -2 -16 -27 -30 -26 -15 1 18 27 33 24 14 0 -15 -26 -33 -24 -14 2 15 26 31 26 13 -4 -15 -26 -29 -25 -14 3 18 28 30 24 14 -3 -16 -28 -28 -24 -12 4 17 28 32 24 13 -3 -17 -26 -30 -25 -13 4 18 28 27 25 13 -4 -17 -26 -30 -23 -12 1 18 27 29 24 14 -2 -18 -25 -31 -25 -12 4 17 28 29 24 13 -3 -17 -25 -28 -22 -13 3 17 28 30 24 12 -3 -15 -28 -29 -24 -12 3 19 26 29 25 12 -1 -17 -26 -31 -25 -14 2 18 29 29 25 12 -1 -17 -28 -30 -24 -13 5 16 26 30 24 13 -3 -17 -26 -31 -23 -14 2 16 28 30 25 15 -2 -16 -27 -29 -23 -14 1 15 28 31 25 11 -3 -16 -28 -30 -25 -14 1 15 27 28 27 15 1 -16 -27 -28 -25 -16 0 17 28 30 26 15 -1 -14 -26 -30 -26 -15 -1 14 25 31 25 16 0 -15 -26 -29 -26 -17 -1 14 26 30 26 16 2 -14 -23 -31 -29 -15 -2 14 26 32 28 17 2 -14 -25 -30 -26 -17 -1 13 24 28 28 18 5 -12 -25 -29 -29 -16 -5 10 21 30 29 17 5 -12 -24 -31 -30 -20 -6 10 24 30 27 22 4 -11 -21 -28 -29 -19 -7 9 23 30 27 21 6 -10 -23 -29 -29 -23 -7 8 20 30 31 21 8 -8 -22 -30 -29 -22 -7 6 19 28 32 23 9 -6 -18 -28 -29 -25 -9 5 20 27 31 23 10 -6 -18 -26 -31 -24 -12 5 19 30 29 25 12 -1 -17 -26 -31 -27 -12 2 18 28 28 25 14 0 -16 -25 -29 -26 -16 -1 15 25 29 26 15 2 -14 -26 -30 -26 -16 -3 14 24 32 27 15 1 -14 -23 -31 -29 -18 -4 14 24 29 30 20 3 -12 -23 -31 -29 -19 -4 9 22 28 30 21 6 -9 -20 -31 -29 -20 -6 7 20 29 28 21 7 -5 -19 -30 -29 -22 -8 6 19 27 30 21 13 -6 -19 -27 -28 -24 -11 3 18 29 28 25 13 -2 -16 -26 -28 -25 -14 3 15 25 32 25 15 1 -13 -26 -30 -29 -16 -2 14 26 27 27 16 3 -13 -24 -28 -28 -19 -5 11 23 29 28 18 5 -11 -22 -29 -27 -21 -7 10 22 31 31 21 8 -8 -19 -29 -29 -22 -9 5 19 27 30 23 11 -4 -19 -28 -30 -24 -12 2 18 28 31 25 14 -1 -14 -27 -30 -26 -15 2 17 26 31 25 18 1 -14 -25 -30 -26 -18 -4 12 24 28 26 19 8 -11 -23 -30 -27 -19 -6 11 22 30 29 21 6 -8 -20 -28 -31 -21 -11 7 19 27 28 23 10 -4 -19 -28 -29 -24 -12 3 16 27 31 25 12 -3 -16 -25 -29 -27 -16 0 14 24 28 27 16 2 -13 -24 -31 -28 -18 -4 12 23 30 29 18 4 -9 -23 -30 -29 -21 -7 8 22 29 29 24 9 -6 -20 -27 -28 -24 -10 1 17 29 28 25 12 -4 -17 -26 -29 -25 -14 0 15 24 30 28 15 1 -13 -24 -30 -27 -18 -4 12 25 29 28 19 5 -10 -22 -30 -27 -21 -8 8 21 28 28 23 10 -7 -21 -28 -28 -22 -12 5 17 28 29 24 14 -3 -17 -28 -31 -25 -15 1 15 25 30 27 16 2 -12 -24 -30 -29 -19 -4 12 23 28 28 20 5 -9 -23 -30 -28 -23 -7 7 21 29 30 23 13 -6 -17 -27 -29 -23 -12 3 19 25 31 24 16 0 -15 -25 -32 -26 -17 -1 12 23 31 27 19 5 -10 -22 -30 -29 -19 -6 9 22 29 28 22 7 -6 -22 -28 -30 -23 -11 6 18 27 30 24 14 -2 -17 -26 -30 -26 -14 -2 16 26 29 28 19 3 -14 -24 -30 -29 -20 -5 11 22 29 29 20 6 -7 -21 -28 -29 -22 -9 7 20 28 30 25 12 -3 -17 -26 -31 -25 -13 1 16 25 31 26 18 2 -12 -24 -30 -29 -18 -6 10 24 30 29 21 7 -8 -20 -29 -29 -20 -10 5 19 29 29 24 11 -2 -17 -26 -30 -25 -15 -2 14 28 29 26 15 1 -12 -24 -29 -28 -18 -4 10 21 27 28 19 8 -7 -21 -29 -28 -22 -10 3 19 28 29 24 14 -1 -16 -27 -28 -26 -15 0 15 26 28 26 18 4 -12 -25 -30 -28 -19 -8 9 23 28 29 21 10 -5 -20 -27 -28 -24 -13 4 16 27 31 24 15 0 -14 -25 -30 -27 -19 -3 12 23 29 29 18 6 -12 -23 -29 -27 -22 -7 7 19 28 30 24 12 -4 -19 -26 -30 -25 -13 -1 15 26 31 28 16 2 -12 -25 -30 -28 -17 -5 8 22 30 30 20 9 -7 -20 -29 -29 -25 -11 3 16 26 29 26 14 0 -15 -26 -31 -28 -17 -1 13 25 29 30 19 6 -9 -22 -28 -29 -22 -10 7 20 27 31 25 14 -2 -18 -27 -30 -26 -16 0 13 23 29 26 19 4 -11 -23 -30 -29 -21 -7 6 22 30 29 25 11 -5 -20 -28 -30 -25 -13 0 15 25 31 27 16 4 -12 -25 -30 -28 -18 -7 11 22 30 29 22 9 -9 -21 -30 -29 -23 -10 5 17 28 31 26 16 2 -16 -25 -31 -26 -19 -4 13 23 30 28 21 8 -8 -20 -29 -28 -23 -12 5 20 27 29 25 14 -1 -14 -25 -29 -28 -17 -2 12 24 30 27 20 7 -8 -22 -30 -29 -23 -10 5 21 29 31 25 14 -1 -17 -25 -28 -27 -15 -2 12 25 30 28 20 4 -8 -22 -27 -28 -21 -10 5 21 29 27 23 13 -2 -17 -27 -30 -27 -17 -3 12 25 30 28 18 6 -9 -22 -29 -28 -21 -8 6 18 29 30 24 14 -2 -17 -25 -29 -28 -18 0 12 25 28 28 21 6 -8 -22 -30 -30 -24 -10 6 19 28 31 24 13 -2 -16 -25 -30 -27 -16 -3 10 25 30 27 20 6 -7 -21 -28 -31 -23 -11 3 17 28 30 25 14 -2 -16 -26 -30 -26 -16 -6 11 24 29 28 21 7 -8 -20 -29 -29 -24 -11 1 19 26 29 26 14 -1 -14 -23 -31 -27 -20 -5 11 23 30 27 21 9 -8 -21 -27 -29 -25 -13 1 15 26 29 27 17 3 -15 -24 -29 -27 -20 -8 9 22 30 29 21 10 -5 -17 -29 -30 -25 -16 -1 15 25 30 26 18 5 -11 -22 -32 -29 -21 -7 5 19 29 31 23 11 -3 -18 -27 -28 -26 -15 -1 12 24 30 28 18 6 -7 -21 -29 -31 -24 -11 5 17 27 30 25 16 -1 -15 -24 -32 -27 -18 -4 10 23 29 30 20 10 -6 -22 -26 -31 -24 -13 2 16 26 30 28 17 4 -11 -23 -30 -28 -21 -8 6 21 27 29 24 13 -4 -18 -26 -29 -26 -17 -2 13 24 30 29 18 6 -7 -20 -29 -30 -22 -10 3 16 27 30 26 14 0 -13 -23 -31 -27 -18 -6 10 22 28 28 22 10 -4 -17 -26 -29 -26 -14 -1 15 26 30 28 16 4 -10 -23 -30 -29 -22 -9 6 20 27 30 26 14 -1 -15 -26 -29 -28 -19 -4 11 22 30 29 22 8 -5 -20 -29 -31 -23 -13 -1 15 25 29 26 15 5 -11 -22 -27 -30 -21 -8 6 18 28 30 24 14 -1 -15 -25 -30 -28 -18 -4 12 24 30 29 20 10 -6 -21 -28 -30 -24 -15 1 14 25 29 27 17 4 -12 -22 -30 -29 -18 -8 7 19 30 30 25 13 -1 -14 -26 -30 -25 -17 -4 11 22 29 28 22 8 -7 -18 -29 -29 -25 -14 -1 15 25 30 28 19 5 -10 -22 -30 -28 -21 -9 6 18 27 29 25 13 1 -16 -25 -31 -28 -19 -5 11 21 30 30 23 9 -5 -17 -27 -28 -25 -14 -3 12 25 30 30 18 6 -8 -21 -27 -31 -23 -11 5 17 28 31 26 15 3 -14 -23 -29 -27 -22 -7 9 20 28 29 24 12 -1 -17 -27 -29 -27 -17 -3 10 24 29 29 21 11 -5 -22 -27 -31 -27 -14 1 15 24 30 27 19 5 -9 -22 -28 -28 -21 -11 4 17 26 31 24 16 2 -15 -26 -31 -27 -19 -7 8 21 30 31 23 12 -2 -17 -25 -31 -28 -15 -2 13 23 30 30 21 8 -6 -19 -28 -29 -25 -13 1 14 24 31 28 20 7 -10 -22 -29 -30 -24 -11 3 18 28 30 26 16 2 -13 -23 -29 -28 -22 -8 7 20 29 29 23 12 -1 -14 -25 -32 -28 -18 -5 10 21 28 29 21 9 -3 -17 -27 -29 -27 -15 -2 13 24 29 29 19 7 -9 -19 -27 -30 -24 -13 0 16 25 30 28 18 6 -10 -24 -28 -30 -21 -11 3 17 24 30 26 14 2 -14 -23 -30 -27 -20 -6 7 20 28 31 22 13 -2 -17 -25 -30 -28 -19 -5 9 21 29 29 21 11 -3 -18 -28 -30 -25 -17 -1 14 24 30 29 20 8 -7 -18 -29 -31 -24 -12 0 15 26 30 29 21 5 -6 -23 -29 -30 -23 -11 1 15 27 32 28 18 3 -12 -24 -29 -30 -21 -10 4 19 26 31 27 16 3 -13 -24 -31 -28 -20 -8 7 19 30 29 27 13 0 -15 -24 -30 -25 -18 -5 9 22 30 28 23 12 -4 -16 -26 -30 -28 -17 -2 12 23 29 30 21 10 -3 -19 -27 -31 -26 -15 -2 11 22 30 30 21 10 -7 -21 -26 -28 -25 -12 0 14 23 30 29 20 6 -9 -20 -28 -29 -23 -14 1 14 26 30 28 19 4 -10 -22 -30 -30 -24 -11 6 19 25 29 27 16 1 -12 -23 -30 -29 -22 -9 3 20 26 31 26 15 0 -13 -24 -29 -27 -21 -8 6 20 27 29 27 15 -1 -14 -23 -29 -29 -21 -7 9 20 29 31 25 15 -2 -15 -27 -29 -26 -18 -6 7 22 28 31 25 13 -1 -15 -26 -32 -28 -16 -5 8 20 30 29 24 13 -1 -17 -26 -31 -27 -19 -5 9 21 29 29 22 9 -5 -18 -26 -29 -26 -17 -4 11 22 30 29 21 9 -5 -19 -28 -29 -27 -16 -5 12 24 31 30 22 10 -5 -19 -28 -32 -25 -15 -3 13 27 31 28 20 8 -5 -18 -28 -29 -26 -16 0 15 24 30 27 19 9 -6 -19 -29 -32 -25 -14 0 13 24 30 27 19 7 -6 -18 -28 -31 -26 -14 0 12 24 30 30 21 8 -8 -19 -28 -28 -25 -14 1 12 24 28 29 20 8 -7 -21 -27 -30 -26 -15 0 15 26 29 28 21 9 -7 -20 -28 -30 -24 -14 1 13 24 30 29 19 6 -6 -18 -28 -29 -25 -15 0 12 24 31 28 18 7 -5 -20 -27 -28 -26 -14 0 13 24 30 30 19 9 -6 -20 -29 -31 -24 -15 2 14 24 31 27 19 8 -8 -19 -28 -30 -26 -14 -2 12 25 30 28 21 9 -5 -21 -27 -31 -24 -14 0 14 23 31 29 21 10 -7 -19 -25 -28 -27 -18 -3 12 23 30 28 21 10 -5 -19 -28 -31 -26 -16 -5 12 23 29 30 23 10 -2 -20 -27 -30 -26 -18 -3 11 22 30 30 23 11 -4 -15 -26 -30 -28 -17 -4 10 23 32 31 24 12 -2 -15 -26 -29 -27 -18 -6 7 20 29 30 23 12 -2 -15 -25 -31 -28 -18 -8 7 19 28 31 25 14 -1 -14 -26 -29 -29 -20 -8 7 20 28 30 26 15 1 -10 -24 -29 -27 -22 -9 6 18 28 29 28 15 3 -11 -22 -29 -29 -22 -10 3 18 28 31 27 18 5 -9 -22 -30 -31 -22 -10 2 14 26 29 26 18 4 -9 -19 -28 -29 -24 -14 0 14 26 30 28 20 7 -9 -18 -29 -31 -24 -15 0 12 22 29 29 20 7 -4 -17 -28 -32 -28 -16 -2 11 24 29 28 22 11 0 -16 -26 -31 -28 -18 -6 8 21 27 29 25 14 0 -16 -24 -31 -29 -19 -7 7 18 27 30 28 14 0 -12 -23 -29 -28 -20 -9 6 19 27 30 27 16 4 -11 -22 -29 -30 -25 -10 4 16 26 31 27 19 5 -9 -19 -29 -29 -24 -14 1 13 26 32 27 20 9 -5 -19 -29 -29 -26 -14 -3 13 23 30 28 22 10 -4 -16 -27 -32 -27 -16 -6 9 23 30 30 22 13 0 -15 -25 -30 -28 -19 -8 6 19 27 31 24 18 1 -13 -25 -29 -31 -21 -11 4 17 26 30 27 19 5 -9 -22 -27 -29 -23 -13 1 15 26 31 29 20 9 -7 -18 -27 -29 -26 -15 -4 14 24 29 28 22 11 -3 -15 -26 -30 -27 -19 -5 9 21 30 29 23 14 -1 -15 -25 -28 -28 -21 -8 6 17 27 31 25 16 3 -11 -23 -31 -30 -23 -12 3 16 27 29 29 18 6 -7 -19 -28 -30 -24 -15 -2 13 23 29 27 20 9 -6 -18 -28 -30 -27 -17 -5 9 22 27 29 24 14 -2 -14 -26 -32 -27 -21 -9 6 19 28 30 26 16 4 -13 -21 -31 -29 -21 -10 5 16 26 29 27 17 8 -6 -20 -27 -30 -24 -15 0 13 23 29 27 21 10 -3 -16 -24 -29 -27 -19 -6 8 21 27 30 22 14 -1 -13 -23 -29 -27 -23 -10 4 17 27 28 28 19 6 -10 -23 -28 -31 -25 -12 -2 13 22 30 28 22 8 -5 -17 -25 -30 -26 -17 -4 10 22 29 27 24 13 -1 -14 -24 -29 -29 -21 -8 7 18 29 29 26 15 3 -11 -22 -30 -31 -23 -13 4 17 26 30 27 20 8 -7 -21 -25 -30 -26 -17 -2 11 22 30 29 25 12 -2 -15 -24 -31 -28 -20 -7 7 19 29 30 24 15 3 -12 -23 -31 -29 -23 -12 2 15 27 30 28 18 8 -4 -18 -27 -30 -24 -16 -5 12 21 28 30 22 13 -2 -14 -26 -30 -28 -22 -9 5 18 29 30 26 19 3 -10 -21 -29 -29 -25 -13 0 14 24 31 28 21 10 -4 -20 -25 -29 -27 -17 -6 11 21 28 29 24 13 0 -12 -23 -30 -28 -20 -9 5 18 25 30 27 20 4 -8 -20 -26 -30 -24 -15 -2 13 21 30 28 22 9 -4 -16 -25 -31 -27 -18 -7 7 20 27 29 26 17 2 -13 -22 -29 -31 -24 -13 2 16 25 30 29 23 7 -7 -18 -26 -30 -26 -16 -5 10 21 31 29 24 14 0 -12 -23 -29 -27 -23 -9 4 17 26 30 28 18 7 -6 -20 -29 -29 -25 -14 -2 13 23 28 30 24 12 -2 -17 -25 -29 -28 -21 -10 4 18 28 31 26 16 3 -10 -22 -29 -29 -25 -12 -1 14 23 30 30 23 8 -2 -16 -25 -31 -29 -20 -6 8 20 28 30 27 15 4 -11 -22 -30 -29 -22 -12 2 15 24 30 28 18 9 -7 -18 -27 -31 -27 -19 -8 9 20 28 30 26 15 3 -11 -22 -31 -29 -22 -11 1 15 23 29 26 21 7 -5 -17 -28 -30 -27 -18 -3 8 19 29 30 26 15 4 -13 -22 -29 -28 -25 -11 2 15 25 31 29 23 8 -5 -19 -27 -31 -27 -17 -6 9 21 29 30 24 14 2 -12 -23 -29 -30 -23 -13 0 16 24 31 28 22 7 -6 -19 -26 -31 -27 -17 -4 9 20 29 28 27 15 1 -13 -23 -28 -30 -22 -12 3 14 26 30 26 21 10 -7 -20 -26 -30 -27 -17 -5 7 19 27 30 24 15 2 -11 -22 -27 -30 -26 -12 0 14 25 30 28 22 9 -3 -15 -27 -28 -27 -21 -7 8 19 27 29 25 16 5 -9 -22 -28 -30 -23 -14 -1 14 27 29 29 24 12 -1 -15 -24 -30 -27 -19 -8 4 18 25 31 28 19 6 -9 -20 -27 -29 -25 -17 -1 12 23 29 28 23 13 0 -12 -25 -29 -29 -20 -10 2 17 24 30 28 20 7 -7 -20 -28 -29 -25 -17 -4 8 19 29 29 24 16 2 -11 -21 -30 -29 -22 -10 1 12 25 30 27 22 11 -2 -15 -26 -32 -28 -19 -8 6 17 27 30 26 19 3 -9 -20 -28 -29 -25 -16 -2 12 22 30 29 24 13 1 -14 -26 -29 -29 -21 -12 3 17 25 30 27 20 7 -5 -19 -25 -30 -27 -19 -6 7 22 27 31 26 14 4 -12 -21 -29 -28 -24 -16 0 13 23 29 29 22 11 -1 -15 -26 -29 -28 -22 -10 4 16 27 28 28 20 7 -8 -18 -27 -30 -26 -18 -6 10 20 28 30 26 14 2 -12 -21 -31 -29 -25 -13 1 11 24 30 31 21 14 -1 -16 -26 -30 -30 -22 -9 4 17 26 31 28 19 7 -9 -18 -25 -29 -27 -18 -4 8 21 30 31 24 15 2 -11 -21 -31 -28 -24 -14 0 12 24 31 28 21 11 -1 -16 -23 -30 -26 -20 -12 4 17 25 29 29 19 8 -6 -17 -28 -31 -27 -19 -5 9 21 29 30 26 17 3 -11 -21 -28 -29 -26 -17 -3 11 22 28 29 24 14 1 -12 -25 -29 -30 -21 -11 -1 14 23 30 28 21 9 -4 -17 -27 -30 -28 -20 -8 6 20 25 29 27 17 6 -8 -20 -28 -31 -26 -17 -3 8 19 27 30 24 16 3 -12 -23 -31 -29 -24 -13 0 13 23 30 28 24 12 -1 -16 -25 -28 -29 -21 -10 1 15 25 30 28 20 7 -5 -16 -26 -29 -27 -20 -9 6 17 28 30 29 19 7 -8 -20 -29 -30 -25 -18 -5 9 21 28 31 27 17 5 -9 -22 -29 -29 -26 -14 -3 10 24 30 30 24 14 1 -13 -25 -28 -30 -23 -13 1 13 23 29 30 21 11 -2 -15 -25 -31 -28 -21 -10 4 16 26 30 29 20 9 -5 -16 -26 -31 -27 -20 -7 7 19 27 32 29 19 5 -7 -19 -28 -29 -27 -17 -4 9 20 26 29 25 17 3 -10 -20 -28 -29 -27 -15 -1 13 21 30 29 24 15 3 -13 -24 -29 -29 -25 -12 0 13 22 30 29 23 11 -1 -13 -21 -29 -29 -23 -11 3 15 24 28 28 21 9 -3 -16 -24 -30 -30 -21 -8 6 17 27 29 27 20 9 -6 -18 -27 -30 -27 -19 -6 5 18 27 29 26 18 7 -7 -19 -28 -30 -27 -16 -4 10 20 27 29 25 16 3 -9 -21 -29 -31 -25 -16 -4 10 21 28 29 26 18 2 -11 -21 -29 -29 -23 -15 -1 13 21 29 30 25 14 -1 -11 -23 -29 -30 -24 -13 1 12 23 31 28 24 12 1 -14 -20 -29 -28 -23 -13 1 14 24 28 29 22 12 -3 -15 -23 -31 -30 -23 -11 4 15 26 30 29 22 13 -5 -16 -24 -30 -28 -22 -12 3 16 25 28 27 21 10 -4 -17 -25 -31 -28 -21 -9 5 15 24 31 27 21 8 -5 -16 -27 -29 -28 -19 -8 6 16 26 32 29 21 9 -4 -18 -29 -28 -27 -21 -6 4 19 26 32 26 18 7 -5 -17 -27 -28 -27 -18 -6 7 21 27 31 27 18 6 -6 -19 -27 -29 -27 -18 -7 6 18 25 31 26 18 6 -8 -17 -26 -30 -26 -17 -5 8 20 27 29 27 19 5 -7 -20 -28 -30 -27 -18 -5 8 21 29 29 26 17 5 -8 -18 -27 -30 -27 -17 -6 9 18 28 30 25 17 4 -8 -20 -28 -29 -25 -19 -6 9 20 27 29 26 18 4 -8 -19 -27 -30 -26 -18 -4 10 20 27 31 25 17 4 -7 -21 -27 -29 -25 -17 -6 8 19 29 30 27 16 5 -7 -21 -26 -29 -27 -16 -6 7 19 29 30 28 18 6 -6 -18 -27 -31 -26 -18 -6 8 18 27 30 28 20 7 -6 -19 -26 -29 -26 -17 -7 6 19 27 27 27 20 9 -6 -19 -26 -31 -27 -19 -7 6 19 26 30 26 17 8 -6 -20 -27 -30 -29 -19 -7 5 18 25 30 27 21 10 -6 -18 -26 -29 -27 -22 -9 4 16 26 28 28 19 8 -3 -16 -27 -28 -27 -20 -8 5 17 26 31 27 22 10 -2 -16 -26 -28 -29 -22 -10 2 15 23 28 30 20 12 0 -16 -24 -30 -29 -23 -14 1 13 22 29 30 23 15 0 -12 -22 -30 -29 -23 -13 -2 13 22 28 28 23 15 -1 -10 -22 -29 -30 -26 -13 -3 12 21 29 28 25 16 2 -10 -21 -28 -27 -26 -15 -2 12 21 29 29 27 19 4 -9 -21 -29 -29 -25 -17 -6 7 19 26 30 27 18 7 -7 -18 -26 -28 -27 -19 -7 7 18 26 32 28 20 7 -4 -17 -25 -30 -29 -19 -8 4 16 25 30 28 22 10 -3 -14 -23 -31 -31 -22 -12 2 14 23 30 29 24 14 -2 -15 -23 -30 -30 -23 -13 0 11 22 30 30 22 15 1 -10 -22 -29 -31 -25 -15 -4 10 21 27 30 25 15 4 -8 -21 -27 -27 -26 -16 -5 9 21 27 29 26 20 7 -6 -19 -27 -30 -26 -21 -10 4 18 26 31 28 21 10 -6 -16 -26 -32 -29 -21 -12 4 15 24 29 28 24 13 -2 -15 -24 -30 -29 -24 -13 0 14 23 29 31 23 15 2 -11 -22 -29 -30 -25 -16 -5 9 23 28 31 25 18 6 -10 -19 -26 -29 -26 -17 -7 7 20 29 30 27 19 7 -5 -17 -26 -29 -28 -21 -9 4 18 24 29 28 21 11 -2 -16 -26 -27 -28 -22 -11 0 13 22 30 28 23 14 1 -14 -21 -28 -31 -25 -16 -4 9 22 28 31 25 18 4 -9 -21 -25 -30 -26 -19 -5 6 16 24 29 26 18 7 -5 -17 -26 -29 -29 -20 -10 3 16 25 29 28 21 13 -1 -15 -25 -28 -31 -25 -13 1 13 23 28 26 26 14 4 -10 -20 -30 -29 -28 -16 -6 8 19 28 30 26 19 6 -7 -18 -27 -31 -28 -20 -10 4 17 23 29 30 22 10 -3 -14 -25 -27 -29 -23 -13 0 11 23 28 30 26 14 2 -9 -21 -28 -29 -26 -16 -4 8 21 27 29 27 19 9 -6 -18 -24 -28 -28 -20 -9 4 17 25 30 27 22 12 -2 -13 -25 -29 -28 -24 -13 0 12 24 29 30 26 13 2 -10 -21 -26 -28 -26 -17 -5 9 20 26 29 27 18 7 -6 -19 -26 -30 -30 -21 -10 4 16 25 29 30 22 12 -1 -15 -24 -29 -29 -25 -15 -1 9 24 27 30 25 16 4 -8 -19 -26 -29 -25 -18 -7 6 17 28 30 27 20 10 -4 -16 -24 -29 -29 -22 -10 2 16 23 30 26 23 16 0 -12 -21 -26 -28 -25 -15 -5 9 20 27 30 25 19 6 -6 -19 -25 -30 -28 -19 -10 2 14 25 30 29 24 12 0 -14 -23 -29 -29 -23 -15 -2 11 24 26 31 24 17 5 -8 -19 -28 -29 -28 -18 -7 7 16 27 30 26 22 9 -2 -13 -24 -29 -28 -24 -13 1 11 23 29 27 25 16 3 -11 -19 -29 -30 -27 -18 -5 7 19 28 30 29 20 9 -4 -14 -26 -28 -27 -23 -12 -1 15 20 29 29 23 15 4 -11 -23 -30 -31 -25 -18 -6 9 19 28 30 27 18 7 -4 -16 -25 -28 -27 -23 -11 2 14 25 28 29 25 14 1 -10 -22 -29 -29 -27 -17 -6 7 20 26 30 26 18 8 -5 -16 -24 -28 -28 -21 -13 1 13 25 27 29 23 15 1 -10 -21 -29 -28 -26 -17 -7 8 18 27 29 27 20 10 -5 -17 -25 -29 -27 -20 -12 1 13 23 30 28 24 16 2 -10 -21 -28 -31 -27 -19 -5 8 16 27 30 29 21 10 -3 -15 -23 -29 -28 -21 -13 -1 12 23 29 29 25 15 2 -11 -21 -30 -30 -26 -19 -7 7 18 25 29 27 21 10 -3 -14 -24 -30 -31 -23 -13 -2 8 22 28 31 24 16 4 -8 -19 -26 -32 -28 -22 -8 5 15 26 31 28 23 11 -1 -12 -23 -29 -29 -26 -16 -4 8 20 28 29 26 19 7 -4 -18 -25 -31 -28 -22 -11 0 13 22 30 28 25 15 4 -10 -22 -28 -28 -26 -20 -6 5 19 26 29 27 19 10 -3 -15 -25 -28 -29 -24 -11 0 12 23 27 29 26 18 6 -8 -17 -28 -32 -27 -21 -9 5 15 25 29 28 23 13 0 -11 -20 -27 -29 -24 -15 -5 8 20 26 30 29 21 9 -4 -15 -24 -29 -30 -22 -13 0 12 24 30 31 25 16 3 -8 -18 -27 -29 -26 -21 -8 5 17 24 30 30 21 10 2 -14 -21 -28 -28 -24 -17 -4 8 20 26 30 28 18 9 -4 -16 -26 -28 -30 -22 -12 0 12 24 28 30 25 15 5 -8 -18 -26 -30 -27 -19 -7 6 18 25 31 29 23 12 -2 -12 -21 -31 -29 -25 -16 -6 9 20 28 30 29 19 7 -5 -17 -25 -29 -30 -24 -14 -2 12 22 28 30 26 17 5 -6 -19 -26 -29 -28 -20 -10 3 14 25 28 29 23 16 2 -8 -21 -28 -30 -27 -19 -6 5 18 26 28 27 22 12 -1 -15 -23 -29 -30 -24 -13 -3 9 21 27 29 28 19 7 -4 -17 -26 -29 -27 -22 -14 0 13 23 29 31 26 17 6 -9 -17 -27 -31 -28 -20 -9 4 16 24 30 29 24 14 4 -12 -20 -27 -29 -27 -17 -7 6 18 26 30 29 20 10 -2 -14 -22 -29 -30 -25 -15 -5 8 19 28 29 27 19 8 -4 -15 -25 -29 -27 -23 -15 -1 10 22 27 29 27 17 6 -6 -17 -27 -27 -29 -22 -11 1 12 23 28 28 25 14 5 -9 -19 -26 -29 -28 -19 -9 3 16 24 29 28 24 14 0 -12 -21 -29 -29 -26 -17 -7 6 17 28 29 28 22 11 -1 -11 -24 -29 -30 -26 -16 -5 8 20 26 30 27 21 10 -3 -14 -24 -30 -28 -25 -16 -3 10 20 28 28 27 18 8 -5 -17 -24 -30 -30 -22 -14 0 10 23 28 30 25 17 7 -5 -18 -25 -30 -28 -21 -12 4 14 26 31 29 26 15 4 -8 -18 -28 -31 -26 -23 -11 2 14 25 30 29 23 13 4 -8 -19 -27 -28 -26 -20 -8 3 17 24 29 29 25 13 1 -10 -22 -28 -30 -27 -18 -7 6 16 24 28 29 23 14 1 -11 -21 -28 -29 -26 -18 -7 6 17 24 29 28 23 10 0 -13 -22 -29 -29 -26 -16 -6 7 18 24 30 28 21 12 -1 -14 -25 -30 -29 -24 -17 -3 9 19 26 29 28 21 11 -3 -14 -23 -29 -28 -25 -13 -2 8 19 25 27 27 19 10 -4 -15 -24 -30 -28 -22 -16 -2 10 19 26 30 26 20 9 -4 -15 -25 -29 -29 -24 -15 0 10 22 28 30 26 19 10 -4 -13 -24 -30 -28 -23 -13 -1 12 20 28 28 27 21 8 -6 -16 -25 -31 -29 -24 -13 -2 10 20 27 28 27 20 8 -3 -15 -24 -29 -29 -22 -13 -1 9 22 28 31 26 19 8 -4 -16 -26 -28 -28 -23 -14 -1 10 20 29 31 27 18 9 -4 -16 -25 -29 -28 -23 -13 -3 9 21 28 30 26 20 6 -4 -15 -24 -29 -29 -24 -16 0 8 22 27 30 26 19 10 -3 -16 -24 -29 -30 -24 -13 -1 10 20 26 29 27 20 10 0 -15 -24 -28 -29 -23 -15 -4 9 20 29 28 28 21 8 -3 -15 -25 -30 -28 -23 -16 -4 9 19 25 31 27 20 11 1 -13 -23 -30 -29 -25 -17 -5 8 18 26 30 27 22 12 0 -12 -22 -29 -30 -25 -17 -7 6 19 26 29 29 20 12 0 -9 -23 -27 -30 -27 -19 -7 5 17 25 28 28 22 12 0 -9 -19 -27 -29 -27 -19 -10 4 14 25 30 28 25 14 2 -8 -19 -29 -29 -27 -22 -10 3 16 23 30 28 24 16 5 -7 -21 -27 -30 -27 -21 -11 1 14 23 29 29 25 17 8 -5 -17 -22 -29 -29 -23 -12 -1 11 21 26 30 25 18 8 -3 -16 -24 -29 -30 -23 -14 -4 10 19 27 30 26 21 10 -1 -13 -25 -28 -28 -25 -15 -5 9 19 26 29 26 21 13 -2 -13 -22 -27 -29 -26 -18 -7 5 18 26 26 29 21 12 2 -11 -20 -27 -29 -28 -21 -9 3 15 24 29 28 25 15 7 -8 -20 -28 -29 -28 -19 -10 0 15 21 27 30 25 18 5 -7 -17 -26 -29 -29 -22 -14 -2 13 21 27 29 27 20 8 -6 -14 -22 -31 -27 -23 -16 -7 8 16 29 31 29 22 11 1 -13 -23 -28 -29 -27 -18 -5 5 18 23 30 28 24 13 1 -11 -20 -27 -30 -28 -19 -12 2 14 23 28 29 25 16 6 -7 -17 -26 -30 -28 -23 -13 1 11 21 29 29 27 18 9 -3 -14 -24 -29 -28 -25 -14 -3 9 18 27 29 28 22 12 1 -14 -23 -28 -29 -24 -17 -8 3 15 24 29 29 25 16 5 -9 -22 -26 -29 -27 -21 -12 1 15 22 28 29 25 18 6 -6 -18 -26 -30 -29 -24 -14 -5 10 19 28 28 26 19 10 -2 -13 -25 -29 -30 -26 -16 -5 6 17 26 29 29 23 12 2 -10 -19 -28 -31 -27 -21 -10 4 12 23 29 27 25 16 7 -6 -16 -25 -29 -28 -22 -15 -4 11 20 27 30 27 19 11 -1 -14 -22 -27 -29 -25 -19 -6 6 18 25 30 30 23 14 3 -9 -18 -28 -29 -28 -20 -10 2 12 22 30 29 25 19 8 -7 -17 -25 -29 -29 -24 -13 -4 8 21 28 29 27 21 11 -2 -11 -22 -28 -30 -24 -20 -7 4 15 24 29 29 25 16 3 -8 -17 -26 -29 -27 -22 -13 -1 11 21 28 29 25 20 7 -4 -15 -24 -28 -29 -25 -18 -7 8 18 24 29 29 24 14 1 -10 -18 -26 -31 -27 -20 -10 2 15 21 29 30 25 18 6 -4 -17 -26 -29 -30 -25 -14 -3 8 18 26 28 29 20 11 0 -13 -22 -28 -29 -25 -19 -8 3 14 24 27 30 26 17 6 -7 -16 -25 -31 -27 -23 -13 -2 10 21 28 28 27 22 11 0 -13 -24 -29 -28 -25 -16 -8 5 15 25 31 28 24 16 4 -9 -18 -27 -29 -28 -21 -14 0 12 21 26 30 28 19 10 -3 -13 -24 -28 -30 -26 -17 -7 5 14 25 28 30 24 15 3 -8 -18 -26 -29 -28 -21 -11 -2 12 19 27 29 27 21 10 -1 -15 -22 -28 -30 -25 -19 -8 3 15 24 29 30 22 16 3 -7 -19 -26 -31 -28 -22 -14 0 11 21 28 30 28 20 13 -2 -11 -23 -27 -30 -25 -20 -8 5 15 21 28 28 27 16 6 -7 -16 -25 -30 -27 -22 -13 -4 9 17 28 28 27 23 11 -2 -11 -22 -28 -28 -26 -20 -8 3 13 22 28 29 26 17 7 -4 -16 -26 -27 -31 -25 -14 -6 6 18 24 30 28 22 11 2 -10 -21 -25 -31 -26 -20 -11 2 13 22 27 30 27 20 9 -2 -14 -22 -28 -29 -27 -18 -8 7 16 24 29 30 23 13 3 -7 -16 -26 -29 -27 -22 -13 -1 10 20 28 30 27 22 11 -1 -12 -21 -28 -30 -24 -19 -8 1 13 23 27 30 26 15 8 -4 -15 -24 -27 -31 -24 -16 -6 7 16 26 29 30 23 16 4 -8 -21 -26 -29 -28 -22 -13 -1 12 20 26 31 26 19 8 -2 -13 -21 -28 -29 -26 -18 -7 1 15 22 28 30 26 17 7 -5 -16 -25 -25 -27 -25 -16 -7 8 18 24 30 29 22 15 3 -8 -18 -27 -30 -27 -21 -13 0 10 22 28 29 27 22 11 -1 -11 -22 -29 -30 -26 -19 -9 2 14 23 29 29 27 18 6 -6 -17 -23 -28 -28 -25 -16 -5 5 20 24 29 27 23 16 5 -7 -18 -26 -29 -29 -22 -15 -2 9 19 26 29 27 21 12 2 -10 -20 -25 -28 -25 -21 -11 3 13 22 27 29 27 21 9 -3 -13 -23 -31 -29 -25 -17 -9 3 15 23 27 27 25 18 8 -2 -16 -25 -30 -28 -24 -17 -6 7 18 24 30 30 22 15 4 -8 -18 -26 -29 -28 -24 -13 -2 6 19 26 29 28 23 13 1 -12 -20 -26 -28 -29 -19 -12 0 11 22 26 29 27 20 11 -1 -13 -22 -29 -28 -24 -20 -11 4 15 24 28 28 25 18 9 -4 -14 -22 -29 -28 -25 -16 -5 3 13 24 29 30 24 16 6 -4 -15 -23 -28 -27 -23 -17 -6 5 17 26 27 29 24 17 4 -5 -17 -25 -30 -30 -24 -14 -6 9 18 26 30 28 25 12 0 -9 -19 -27 -29 -27 -23 -13 -2 11 20 26 29 28 23 12 2 -10 -20 -27 -29 -28 -19 -12 -1 12 24 26 29 27 21 10 -2 -12 -21 -27 -28 -28 -22 -10 1 14 22 27 30 28 19 8 -1 -13 -24 -25 -27 -25 -18 -8 4 13 22 26 29 27 18 8 -3 -14 -23 -28 -29 -27 -18 -8 4 15 23 29 29 26 18 8 -6 -14 -23 -27 -29 -25 -18 -7 6 15 24 29 29 24 18 6 -5 -17 -22 -29 -28 -25 -15 -5 4 14 22 28 28 25 18 8 -5 -16 -24 -28 -27 -25 -16 -6 5 15 26 29 29 26 16 5 -7 -17 -24 -28 -28 -23 -17 -5 6 17 24 28 27 24 16 6 -7 -19 -26 -28 -28 -23 -17 -4 8 17 25 30 28 24 15 5 -7 -18 -25 -29 -29 -25 -16 -4 7 17 23 30 28 24 15 3 -8 -16 -26 -29 -29 -23 -15 -5 7 18 24 29 27 23 16 5 -7 -17 -26 -29 -29 -24 -15 -5 8 18 24 27 27 25 15 5 -7 -16 -26 -29 -30 -25 -15 -6 7 18 25 28 29 23 15 6 -8 -19 -25 -30 -28 -25 -16 -4 7 19 24 30 29 26 16 3 -6 -15 -24 -30 -30 -23 -16 -6 5 17 24 29 29 26 15 6 -5 -15 -25 -29 -31 -25 -18 -3 6 15 24 30 29 23 17 6 -4 -15 -24 -27 -29 -24 -17 -8 6 14 22 26 28 23 16 9 -5 -15 -22 -28 -29 -27 -18 -10 2 14 23 27 28 26 19 8 -2 -13 -21 -28 -28 -25 -19 -10 2 13 22 27 30 25 18 10 0 -13 -21 -26 -29 -27 -20 -11 1 13 21 27 29 26 20 12 1 -11 -20 -27 -26 -28 -23 -11 0 12 20 29 29 28 22 12 1 -9 -21 -26 -30 -28 -22 -13 -1 9 19 26 30 28 23 14 3 -8 -18 -28 -30 -28 -24 -15 -5 8 18 25 29 30 25 14 6 -6 -17 -26 -29 -28 -24 -17 -7 4 14 25 29 29 23 19 6 -4 -14 -22 -28 -28 -24 -18 -8 1 14 22 31 29 26 17 10 -3 -14 -19 -28 -28 -27 -21 -11 0 13 22 28 30 26 20 10 -1 -9 -20 -27 -30 -27 -20 -14 -1 9 16 25 28 29 21 13 3 -7 -19 -25 -28 -28 -24 -14 -6 6 17 26 28 29 24 15 5 -5 -17 -24 -29 -28 -25 -17 -8 4 15 22 27 28 27 20 8 -4 -14 -21 -28 -29 -26 -21 -9 1 12 22 28 28 27 20 12 0 -10 -20 -28 -31 -25 -20 -13 -1 9 18 26 29 29 23 14 2 -8 -19 -24 -29 -29 -22 -16 -4 7 16 24 30 27 24 16 6 -5 -16 -24 -28 -28 -24 -17 -7 3 14 22 28 29 25 20 8 -2 -12 -22 -28 -28 -27 -22 -11 0 11 19 26 31 27 22 13 2 -9 -19 -23 -30 -28 -24 -14 -3 6 17 25 29 28 24 16 7 -5 -15 -24 -27 -30 -25 -18 -8 3 12 23 28 29 26 19 9 -1 -11 -22 -28 -29 -27 -20 -10 -1 12 20 26 28 29 22 13 1 -7 -17 -23 -28 -29 -23 -17 -3 5 15 23 29 30 24 18 7 -5 -15 -23 -28 -29 -27 -17 -11 3 13 20 28 28 26 20 10 1 -10 -20 -27 -29 -27 -22 -14 -4 11 19 24 29 29 21 14 4 -6 -17 -22 -28 -28 -23 -16 -6 4 16 23 29 30 28 19 9 -1 -14 -22 -28 -28 -24 -20 -14 1 13 21 27 28 27 23 12 4 -8 -18 -26 -29 -28 -24 -16 -5 4 17 25 31 29 24 18 8 -2 -13 -22 -27 -29 -27 -20 -11 0 11 21 27 29 28 22 11 3 -8 -18 -26 -31 -28 -26 -14 -5 7 17 26 28 29 24 17 6 -3 -14 -23 -27 -31 -24 -19 -10 1 11 22 27 29 26 21 11 1 -11 -19 -27 -30 -28 -23 -15 -3 6 17 26 28 28 26 17 6 -3 -13 -23 -28 -31 -27 -19 -9 -1 12 22 28 28 28 22 12 1 -9 -19 -27 -27 -29 -25 -17 -5 7 17 23 29 30 24 16 9 -4 -13 -23 -28 -30 -26 -19 -9 0 11 18 25 28 27 22 13 3 -8 -19 -25 -30 -29 -24 -14 -5 5 16 22 29 29 25 19 9 -4 -12 -20 -26 -28 -26 -21 -12 1 11 17 25 28 29 22 13 4 -7 -16 -25 -27 -30 -24 -18 -9 4 14 23 28 29 25 22 9 -1 -11 -21 -26 -29 -28 -22 -12 -3 9 16 27 28 27 26 15 8 -4 -15 -25 -29 -30 -26 -18 -9 -1 12 21 27 31 27 23 14 3 -8 -19 -25 -29 -30 -24 -17 -5 5 15 23 30 30 27 18 10 -2 -12 -20 -28 -30 -27 -23 -12 -2 8 19 26 29 27 25 16 4 -5 -15 -24 -28 -29 -26 -18 -8 3 12 19 28 29 25 22 11 2 -6 -17 -26 -29 -28 -24 -16 -4 8 16 24 29 27 25 19 8 -1 -12 -21 -26 -29 -27 -22 -13 -5 9 20 26 30 27 23 16 4 -7 -16 -23 -29 -30 -25 -19 -9 1 11 21 27 28 28 20 15 2 -9 -17 -25 -28 -28 -23 -18 -8 4 15 22 28 30 26 18 10 -1 -10 -19 -26 -29 -28 -23 -13 -5 5 18 24 29 31 26 18 9 -3 -14 -21 -27 -27 -25 -20 -12 1 11 19 27 30 28 23 15 6 -7 -17 -22 -28 -27 -27 -18 -10 2 14 21 27 30 27 22 12 3 -9 -17 -25 -29 -29 -22 -18 -8 5 12 23 26 29 27 20 11 1 -10 -18 -26 -30 -26 -24 -13 -5 5 16 23 28 28 25 18 8 -4 -11 -19 -26 -29 -26 -21 -14 -4 6 16 24 27 29 25 16 6 -6 -14 -22 -28 -30 -28 -21 -12 -2 9 18 27 28 25 22 15 7 -6 -14 -22 -29 -30 -26 -19 -8 2 12 20 28 27 27 23 13 3 -8 -18 -22 -29 -28 -24 -17 -7 4 13 22 26 29 26 21 13 3 -9 -20 -25 -29 -28 -25 -16 -7 3 14 21 27 30 27 20 12 2 -8 -19 -27 -30 -28 -23 -16 -7 6 15 23 27 29 27 19 10 0 -8 -21 -28 -28 -26 -22 -16 -5 6 16 25 30 28 26 17 8 0 -12 -20 -26 -29 -26 -22 -14 -5 6 17 24 29 28 25 17 11 -2 -13 -19 -26 -29 -27 -21 -14 -3 5 15 24 29 27 25 19 9 -3 -12 -20 -25 -29 -27 -21 -12 -4 7 17 23 29 27 24 20 10 0 -12 -22 -28 -29 -26 -21 -14 -3 8 17 27 28 28 26 18 8 -2 -12 -20 -26 -29 -27 -23 -15 -3 7 17 25 29 28 25 16 8 -3 -13 -21 -27 -27 -27 -22 -13 -3 7 18 24 27 28 26 16 7 -3 -14 -21 -30 -28 -26 -23 -12 -2 6 18 24 28 27 25 17 7 -2 -11 -22 -25 -29 -26 -21 -13 -6 9 16 24 27 28 27 20 8 -2 -10 -22 -28 -28 -26 -22 -13 -4 7 17 23 27 30 27 18 9 -1 -12 -20 -27 -29 -28 -21 -15 -4 6 16 24 28 28 25 20 11 0
0.000000 0.026778 0.053542 0.080290 0.107024 0.133742 0.160446 0.187135 0.213810 0.240469 0.267114 0.293744 0.320360 0.346960 0.373546 0.400118 0.426675 0.453217 0.479745 0.506259 0.532758 0.559242 0.585712 0.612168 0.638609 0.665036 0.691448 0.717847 0.744230 0.770600 0.796955 0.823297 0.849623 0.875936 0.902235 0.928519 0.954790 0.981046 1.007288 1.033516 1.059730 1.085930 1.112117 1.138289 1.164447 1.190591 1.216722 1.242838 1.268941 1.295030 1.321105 1.347167 1.373214 1.399248 1.425268 1.451275 1.477268 1.503247 1.529212 1.555164 1.581102 1.607027 1.632938 1.658836 1.684720 1.710591 1.736448 1.762292 1.788123 1.813940 1.839743 1.865533 1.891310 1.917074 1.942824 1.968562 1.994285 2.019996 2.045693 2.071378 2.097049 2.122707 2.148351 2.173983 2.199602 2.225207 2.250800 2.276379 2.301945 2.327499 2.353039 2.378567 2.404081 2.429583 2.455072 2.480548 2.506011 2.531461 2.556899 2.582323 2.607735 2.633134 2.658521 2.683894 2.709255 2.734604 2.759939 2.785262 2.810573 2.835870 2.861156 2.886428 2.911688 2.936936 2.962171 2.987393 3.012603 3.037801 3.062986 3.088159 3.113319 3.138467 3.163603 3.188726 3.213837 3.238936 3.264022 3.289097 3.314158 3.339208 3.364245 3.389271 3.414284 3.439285 3.464273 3.489250 3.514214 3.539167 3.564107 3.589035 3.613952 3.638856 3.663748 3.688628 3.713496 3.738353 3.763197 3.788030 3.812850 3.837659 3.862455 3.887240 3.912013 3.936775 3.961524 3.986262 4.010988 4.035702 4.060404 4.085095 4.109774 4.134442 4.159097 4.183741 4.208374 4.232994 4.257604 4.282201 4.306787 4.331362 4.355925 4.380476 4.405016 4.429545 4.454062 4.478567 4.503061 4.527544 4.552015 4.576475 4.600923 4.625361 4.649786 4.674201 4.698604 4.722996 4.747376 4.771746 4.796104 4.820451 4.844786 4.869111 4.893424 4.917726 4.942017 4.966297 4.990565 5.014823 5.039069 5.063305 5.087529 5.111742 5.135944 5.160135 5.184316 5.208485 5.232643 5.256790 5.280927 5.305052 5.329167 5.353270 5.377363 5.401445 5.425516 5.449576 5.473625 5.497663 5.521691 5.545708 5.569714 5.593710 5.617694 5.641668 5.665631 5.689584 5.713526 5.737457 5.761378 5.785287 5.809187 5.833075 5.856953 5.880821 5.904678 5.928524 5.952360 5.976185 6.000000 6.023804 6.047598 6.071381 6.095154 6.118917 6.142669 6.166410 6.190141 6.213862 6.237573 6.261273 6.284962 6.308642 6.332311 6.355970 6.379618 6.403256 6.426884 6.450502 6.474109 6.497706 6.521293 6.544870 6.568437 6.591993 6.615539 6.639075 6.662601 6.686117 6.709623 6.733119 6.756604 6.780080 6.803545 6.827001 6.850446 6.873881 6.897307 6.920722 6.944127 6.967523 6.990908 7.014284 7.037649 7.061005 7.084351 7.107687 7.131013 7.154329 7.177635 7.200932 7.224218 7.247495 7.270762 7.294019 7.317267 7.340504 7.363732 7.386950 7.410159 7.433358 7.456547 7.479726 7.502896 7.526056 7.549206 7.572347 7.595478 7.618599 7.641711 7.664813 7.687906 7.710989 7.734062 7.757126 7.780181 7.803226 7.826261 7.849287 7.872303 7.895310 7.918308 7.941296 7.964274 7.987243 8.010203 8.033153 8.056094 8.079026 8.101948 8.124861 8.147764 8.170658 8.193543 8.216419 8.239285 8.262142 8.284989 8.307827 8.330656 8.353476 8.376287 8.399088 8.421880 8.444663 8.467437 8.490201 8.512957 8.535703 8.558440 8.581168 8.603887 8.626596 8.649297 8.671989 8.694671 8.717344 8.740009 8.762664 8.785310 8.807947 8.830575 8.853194 8.875805 8.898406 8.920998 8.943581 8.966155 8.988721 9.011277 9.033825 9.056363 9.078893 9.101414 9.123925 9.146428 9.168923 9.191408 9.213884 9.236352 9.258811 9.281261 9.303702 9.326135 9.348558 9.370973 9.393379 9.415777 9.438166 9.460545 9.482917 9.505279 9.527633 9.549978 9.572315 9.594643 9.616962 9.639272 9.661574 9.683868 9.706152 9.728428 9.750696 9.772955 9.795205 9.817447 9.839680 9.861905 9.884121 9.906328 9.928527 9.950718 9.972900 9.995074 10.017239 10.039395 10.061544 10.083683 10.105815 10.127938 10.150052 10.172158 10.194256 10.216345 10.238426 10.260499 10.282563 10.304619 10.326666 10.348705 10.370736 10.392759 10.414773 10.436779 10.458777 10.480766 10.502747 10.524720 10.546685 10.568641 10.590589 10.612529 10.634461 10.656384 10.678300 10.700207 10.722106 10.743997 10.765879 10.787754 10.809620 10.831478 10.853329 10.875171 10.897005 10.918830 10.940648 10.962458 10.984259 11.006053 11.027838 11.049616 11.071385 11.093147 11.114900 11.136646 11.158383 11.180112 11.201834 11.223547 11.245253 11.266951 11.288640 11.310322 11.331996 11.353662 11.375320 11.396970 11.418612 11.440246 11.461873 11.483491 11.505102 11.526705 11.548300 11.569887 11.591466 11.613038 11.634602 11.656158 11.677706 11.699246 11.720779 11.742304 11.763821 11.785330 11.806832 11.828326 11.849812 11.871291 11.892761 11.914224 11.935680 11.957128 11.978568 12.000000 12.021433 12.042875 12.064325 12.085784 12.107252 12.128729 12.150215 12.171709 12.193213 12.214725 12.236246 12.257776 12.279314 12.300862 12.322419 12.343984 12.365558 12.387142 12.408734 12.430335 12.451945 12.473564 12.495193 12.516830 12.538476 12.560131 12.581795 12.603468 12.625151 12.646842 12.668542 12.690252 12.711970 12.733698 12.755435 12.777181 12.798936 12.820700 12.842474 12.864257 12.886048 12.907849 12.929660 12.951479 12.973308 12.995146 13.016993 13.038850 13.060715 13.082590 13.104475 13.126369 13.148272 13.170184 13.192106 13.214037 13.235978 13.257927 13.279887 13.301856 13.323834 13.345821 13.367818 13.389825 13.411841 13.433866 13.455901 13.477946 13.500000 13.522064 13.544137 13.566219 13.588312 13.610414 13.632525 13.654646 13.676777 13.698917 13.721067 13.743227 13.765396 13.787575 13.809764 13.831963 13.854171 13.876389 13.898617 13.920854 13.943101 13.965358 13.987625 14.009902 14.032188 14.054485 14.076791 14.099107 14.121433 14.143769 14.166115 14.188471 14.210836 14.233212 14.255597 14.277993 14.300398 14.322814 14.345240 14.367675 14.390121 14.412576 14.435042 14.457518 14.480004 14.502500 14.525006 14.547523 14.570049 14.592586 14.615133 14.637690 14.660257 14.682834 14.705422 14.728020 14.750628 14.773247 14.795875 14.818515 14.841164 14.863824 14.886494 14.909174 14.931865 14.954566 14.977278 15.000000 15.022732 15.045475 15.068229 15.090993 15.113767 15.136552 15.159347 15.182153 15.204970 15.227797 15.250635 15.273483 15.296342 15.319211 15.342091 15.364982 15.387883 15.410795 15.433718 15.456652 15.479596 15.502551 15.525517 15.548493 15.571481 15.594479 15.617488 15.640508 15.663538 15.686580 15.709632 15.732695 15.755770 15.778855 15.801951 15.825058 15.848176 15.871305 15.894445 15.917596 15.940758 15.963931 15.987115 16.010310 16.033517 16.056734 16.079963 16.103203 16.126454 16.149716 16.172989 16.196273 16.219569 16.242876 16.266194 16.289524 16.312865 16.336217 16.359580 16.382955 16.406341 16.429739 16.453148 16.476568 16.500000 16.523443 16.546898 16.570364 16.593842 16.617331 16.640832 16.664344 16.687868 16.711403 16.734950 16.758509 16.782079 16.805661 16.829254 16.852859 16.876476 16.900105 16.923745 16.947398 16.971061 16.994737 17.018425 17.042124 17.065835 17.089558 17.113293 17.137040 17.160798 17.184569 17.208352 17.232146 17.255953 17.279771 17.303602 17.327444 17.351299 17.375166 17.399045 17.422936 17.446839 17.470754 17.494681 17.518621 17.542572 17.566536 17.590513 17.614501 17.638502 17.662515 17.686540 17.710578 17.734628 17.758691 17.782765 17.806853 17.830952 17.855065 17.879189 17.903326 17.927476 17.951638 17.975813 18.000000 18.024200 18.048412 18.072637 18.096875 18.121126 18.145389 18.169664 18.193953 18.218254 18.242568 18.266895 18.291235 18.315587 18.339952 18.364331 18.388722 18.413126 18.437542 18.461972 18.486415 18.510871 18.535340 18.559822 18.584316 18.608824 18.633345 18.657880 18.682427 18.706987 18.731561 18.756148 18.780748 18.805361 18.829988 18.854628 18.879281 18.903948 18.928627 18.953321 18.978027 19.002747 19.027481 19.052228 19.076988 19.101762 19.126550 19.151351 19.176165 19.200993 19.225835 19.250691 19.275560 19.300442 19.325339 19.350249 19.375173 19.400111 19.425062 19.450028 19.475007 19.500000 19.525007 19.550028 19.575063 19.600111 19.625174 19.650251 19.675342 19.700446 19.725565 19.750698 19.775845 19.801007 19.826182 19.851372 19.876576 19.901794 19.927026 19.952273 19.977534 20.002809 20.028099 20.053403 20.078721 20.104054 20.129402 20.154764 20.180140 20.205531 20.230936 20.256356 20.281791 20.307240 20.332704 20.358183 20.383676 20.409185 20.434708 20.460245 20.485798 20.511365 20.536947 20.562544 20.588156 20.613783 20.639425 20.665082 20.690754 20.716441 20.742144 20.767861 20.793593 20.819341 20.845103 20.870881 20.896674 20.922483 20.948307 20.974146 21.000000 21.025870 21.051755 21.077656 21.103572 21.129503 21.155450 21.181413 21.207391 21.233385 21.259394 21.285419 21.311460 21.337516 21.363588 21.389676 21.415780 21.441900 21.468035 21.494186 21.520354 21.546537 21.572736 21.598951 21.625182 21.651429 21.677693 21.703972 21.730268 21.756579 21.782907 21.809252 21.835612 21.861989 21.888382 21.914791 21.941217 21.967659 21.994118 22.020593 22.047085 22.073593 22.100118 22.126659 22.153217 22.179792 22.206383 22.232992 22.259616 22.286258 22.312917 22.339592 22.366284 22.392993 22.419720 22.446463 22.473223 22.500000 22.526794 22.553606 22.580434 22.607280 22.634143 22.661023 22.687920 22.714835 22.741767 22.768717 22.795684 22.822668 22.849670 22.876689 22.903726 22.930781 22.957853 22.984942 23.012050 23.039175 23.066318 23.093479 23.120657 23.147854 23.175068 23.202300 23.229551 23.256819 23.284105 23.311409 23.338732 23.366072 23.393431 23.420808 23.448203 23.475617 23.503049 23.530499 23.557968 23.585455 23.612960 23.640485 23.668027 23.695588 23.723168 23.750767 23.778384 23.806020 23.833675 23.861348 23.889041 23.916752 23.944483 23.972232 24.000000 24.027787 24.055594 24.083419 24.111264 24.139128 24.167011 24.194913 24.222835 24.250776 24.278737 24.306717 24.334716 24.362736 24.390774 24.418832 24.446910 24.475008 24.503125 24.531262 24.559419 24.587596 24.615793 24.644009 24.672246 24.700503 24.728779 24.757076 24.785393 24.813730 24.842088 24.870466 24.898864 24.927282 24.955721 24.984180 25.012660 25.041161 25.069682 25.098223 25.126786 25.155369 25.183973 25.212597 25.241243 25.269910 25.298597 25.327305 25.356035 25.384786 25.413557 25.442350 25.471165 25.500000 25.528857 25.557735 25.586635 25.615556 25.644498 25.673463 25.702449 25.731456 25.760485 25.789536 25.818609 25.847704 25.876820 25.905959 25.935120 25.964302 25.993507 26.022734 26.051983 26.081255 26.110548 26.139864 26.169203 26.198564 26.227948 26.257354 26.286782 26.316234 26.345708 26.375205 26.404725 26.434267 26.463833 26.493422 26.523033 26.552668 26.582326 26.612007 26.641712 26.671439 26.701190 26.730965 26.760763 26.790585 26.820430 26.850299 26.880191 26.910108 26.940048 26.970012 27.000000 27.030012 27.060048 27.090108 27.120193 27.150301 27.180434 27.210591 27.240773 27.270979 27.301210 27.331465 27.361745 27.392049 27.422379 27.452733 27.483112 27.513516 27.543945 27.574399 27.604878 27.635383 27.665913 27.696468 27.727048 27.757654 27.788285 27.818942 27.849625 27.880333 27.911067 27.941827 27.972613 28.003425 28.034263 28.065127 28.096017 28.126933 28.157876 28.188845 28.219840 28.250862 28.281911 28.312986 28.344088 28.375216 28.406372 28.437554 28.468764 28.500000 28.531264 28.562554 28.593872 28.625218 28.656591 28.687991 28.719419 28.750874 28.782357 28.813868 28.845407 28.876974 28.908568 28.940191 28.971842 29.003521 29.035229 29.066965 29.098729 29.130522 29.162343 29.194193 29.226072 29.257980 29.289916 29.321882 29.353876 29.385900 29.417953 29.450036 29.482147 29.514289 29.546459 29.578660 29.610890 29.643150 29.675440 29.707759 29.740109 29.772489 29.804899 29.837340 29.869811 29.902312 29.934844 29.967407 30.000000 30.032624 30.065279 30.097965 30.130682 30.163431 30.196210 30.229021 30.261863 30.294737 30.327643 30.360580 30.393549 30.426550 30.459583 30.492648 30.525745 30.558875 30.592036 30.625231 30.658457 30.691717 30.725009 30.758334 30.791692 30.825084 30.858508 30.891965 30.925456 30.958980 30.992538 31.026130 31.059755 31.093414 31.127107 31.160834 31.194595 31.228390 31.262220 31.296085 31.329983 31.363917 31.397885 31.431888 31.465927 31.500000 31.534109 31.568252 31.602432 31.636647 31.670897 31.705183 31.739506 31.773864 31.808258 31.842688 31.877155 31.911659 31.946198 31.980775 32.015388 32.050039 32.084726 32.119450 32.154212 32.189011 32.223848 32.258722 32.293634 32.328584 32.363572 32.398598 32.433663 32.468765 32.503906 32.539086 32.574305 32.609563 32.644859 32.680195 32.715570 32.750984 32.786438 32.821932 32.857465 32.893039 32.928652 32.964306 33.000000 33.035735 33.071510 33.107326 33.143183 33.179080 33.215020 33.251000 33.287022 33.323085 33.359191 33.395338 33.431527 33.467759 33.504033 33.540349 33.576708 33.613110 33.649554 33.686042 33.722573 33.759148 33.795766 33.832428 33.869133 33.905883 33.942677 33.979515 34.016398 34.053325 34.090298 34.127315 34.164377 34.201485 34.238638 34.275837 34.313082 34.350373 34.387710 34.425094 34.462523 34.500000 34.537523 34.575094 34.612712 34.650377 34.688090 34.725850 34.763659 34.801515 34.839420 34.877374 34.915376 34.953427 34.991527 35.029676 35.067875 35.106123 35.144421 35.182770 35.221168 35.259617 35.298117 35.336667 35.375268 35.413921 35.452625 35.491381 35.530188 35.569048 35.607960 35.646924 35.685941 35.725011 35.764134 35.803310 35.842540 35.881824 35.921162 35.960554 36.000000 36.039501 36.079057 36.118668 36.158335 36.198057 36.237834 36.277668 36.317559 36.357505 36.397509 36.437570 36.477687 36.517863 36.558096 36.598387 36.638737 36.679145 36.719611 36.760137 36.800722 36.841367 36.882071 36.922836 36.963660 37.004546 37.045492 37.086500 37.127569 37.168699 37.209892 37.251147 37.292464 37.333845 37.375288 37.416795 37.458365 37.500000 37.541699 37.583462 37.625291 37.667184 37.709143 37.751168 37.793259 37.835417 37.877641 37.919932 37.962291 38.004717 38.047212 38.089775 38.132406 38.175107 38.217877 38.260716 38.303626 38.346606 38.389657 38.432779 38.475973 38.519238 38.562575 38.605985 38.649468 38.693024 38.736654 38.780358 38.824136 38.867989 38.911917 38.955920 39.000000 39.044156 39.088388 39.132698 39.177085 39.221551 39.266094 39.310717 39.355418 39.400199 39.445060 39.490002 39.535025 39.580128 39.625314 39.670582 39.715933 39.761366 39.806884 39.852485 39.898171 39.943942 39.989798 40.035740 40.081769 40.127885 40.174088 40.220379 40.266758 40.313227 40.359785 40.406432 40.453171 40.500000 40.546921 40.593934 40.641039 40.688238 40.735531 40.782918 40.830399 40.877976 40.925650 40.973419 41.021286 41.069251 41.117314 41.165476 41.213738 41.262100 41.310563 41.359127 41.407794 41.456563 41.505435 41.554412 41.603494 41.652681 41.701974 41.751374 41.800881 41.850497 41.900221 41.950055
