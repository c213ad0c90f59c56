1 378 465 213 -170 -399 -325 -26 259 306 101 -158 -235 -81 140 220 77 -163 -295 -174 134 380 340 12 -350 -461 -231 172 451 406 65 -310 -435 -225 126 332 256 -4 -214 -213 -16 185 200 -2 -235 -268 -42 256 377 199 -157 -428 -392 -51 346 488 263 -146 -421 -375 -64 260 356 169 -126 -270 -158 86 218 123 -107 -255 -174 92 332 318 24 -330 -452 -220 186 460 401 48 -336 -460 -240 143 378 298 4 -240 -250 -53 168 206 33 -195 -244 -43 242 344 154 -190 -420 -339 13 384 476 208 -220 -469 -357 3 327 380 149 -167 -307 -176 91 236 131 -104 -236 -135 120 307 247 -51 -358 -402 -115 288 484 315 -88 -422 -440 -135 255 428 261 -84 -312 -255 -4 207 200 3 -196 -201 14 259 289 45 -282 -404 -203 181 450 391 30 -366 -488 -234 182 432 337 7 -282 -321 -103 170 253 92 -151 -227 -58 192 282 112 -192 -382 -269 88 418 431 104 -316 -493 -298 107 415 398 89 -259 -369 -172 135 272 151 -93 -220 -117 120 268 165 -128 -357 -297 36 377 434 154 -260 -490 -350 52 411 441 134 -243 -390 -218 91 278 204 -38 -218 -165 69 255 185 -89 -323 -293 2 336 432 187 -232 -491 -371 38 407 451 157 -226 -405 -260 66 299 247 -12 -220 -187 40 226 186 -54 -287 -289 -20 319 428 184 -234 -485 -359 42 407 458 170 -236 -434 -278 78 320 264 -1 -216 -200 9 206 194 -35 -275 -278 -8 320 403 152 -245 -473 -342 61 428 466 141 -279 -450 -261 102 336 273 2 -230 -221 0 211 194 -46 -267 -247 22 315 372 112 -274 -476 -304 125 467 440 75 -325 -453 -232 144 366 276 -28 -262 -224 21 218 173 -60 -258 -213 52 325 344 52 -330 -466 -225 211 487 386 -4 -383 -458 -173 220 403 240 -92 -290 -205 47 221 157 -76 -254 -181 105 344 287 -46 -379 -422 -119 296 496 314 -119 -457 -426 -64 316 407 170 -163 -310 -178 91 240 133 -122 -258 -120 172 339 201 -145 -408 -355 4 394 485 189 -263 -501 -336 73 393 380 78 -247 -329 -120 163 252 75 -174 -235 -37 225 307 98 -241 -419 -249 162 472 408 9 -398 -486 -197 226 452 312 -61 -340 -302 -12 239 226 -4 -209 -190 42 265 250 -26 -336 -382 -82 321 484 255 -183 -483 -406 -12 380 454 163 -229 -386 -203 114 277 167 -87 -234 -127 136 287 150 -174 -384 -258 117 430 407 47 -367 -505 -240 219 486 349 -50 -363 -348 -60 232 283 69 -182 -227 -21 228 246 -6 -295 -341 -74 296 454 240 -195 -499 -400 25 421 464 142 -262 -419 -229 118 319 214 -72 -252 -148 114 259 127 -163 -340 -211 139 418 362 -20 -419 -487 -152 301 505 301 -122 -417 -362 -22 296 316 55 -214 -234 -12 211 209 -30 -276 -286 -4 335 416 126 -307 -505 -289 164 485 415 23 -371 -446 -153 230 371 174 -139 -273 -123 132 236 81 -193 -305 -113 238 416 229 -189 -477 -377 35 431 484 149 -300 -486 -264 151 387 272 -51 -271 -210 43 232 165 -102 -292 -183 143 383 287 -90 -424 -424 -67 366 514 243 -228 -494 -346 70 380 341 31 -254 -273 -40 208 215 -21 -255 -226 65 338 315 -11 -369 -442 -141 307 522 305 -168 -494 -398 6 365 394 101 -232 -318 -106 176 248 43 -214 -242 4 288 321 42 -322 -444 -184 266 518 341 -130 -485 -431 -38 354 425 150 -217 -352 -158 152 270 92 -177 -246 -36 247 315 71 -285 -432 -200 242 511 351 -113 -482 -448 -56 356 450 174 -217 -380 -192 139 284 126 -150 -247 -63 213 300 83 -264 -417 -194 241 505 338 -122 -487 -448 -46 371 468 179 -232 -400 -202 142 302 143 -137 -246 -78 197 287 79 -258 -398 -170 258 494 307 -157 -499 -428 -10 406 474 150 -272 -422 -194 168 317 147 -138 -247 -77 187 271 60 -267 -376 -124 289 481 254 -213 -512 -390 54 449 463 93 -327 -434 -161 211 334 135 -156 -250 -67 192 253 27 -280 -342 -61 332 459 175 -286 -519 -319 150 493 426 7 -396 -427 -98 272 342 100 -192 -254 -42 209 229 -19 -298 -298 20 374 413 69 -367 -506 -218 261 526 351 -116 -461 -389 2 339 331 36 -239 -242 2 230 198 -76 -309 -236 116 409 339 -61 -440 -458 -79 383 525 227 -256 -504 -307 128 400 287 -55 -289 -211 66 251 149 -142 -310 -147 214 413 223 -204 -486 -354 94 482 469 56 -399 -496 -167 273 426 197 -167 -319 -150 141 255 75 -210 -281 -32 302 373 70 -339 -478 -193 280 533 337 -152 -506 -416 20 403 397 52 -278 -310 -48 219 226 -21 -259 -210 97 356 272 -109 -436 -385 22 439 494 126 -361 -534 -243 237 474 281 -127 -361 -236 82 272 155 -127 -271 -99 223 350 112 -284 -452 -208 254 518 343 -140 -511 -444 4 424 446 81 -301 -365 -95 215 268 37 -222 -224 47 306 259 -90 -407 -356 45 440 468 81 -390 -534 -216 282 512 283 -163 -412 -262 93 304 186 -108 -263 -108 192 311 85 -285 -414 -140 306 505 262 -231 -536 -381 100 488 435 9 -381 -389 -56 272 291 26 -233 -213 55 284 205 -134 -392 -270 147 474 381 -65 -478 -481 -68 405 517 177 -291 -461 -206 193 352 151 -161 -263 -66 213 262 1 -314 -339 0 394 448 78 -389 -527 -205 298 541 311 -178 -477 -331 91 368 261 -73 -278 -165 126 271 103 -220 -351 -114 295 467 194 -290 -537 -308 198 533 402 -72 -456 -421 -18 352 350 22 -270 -241 41 258 171 -131 -332 -186 197 444 271 -196 -521 -382 111 512 460 15 -425 -474 -108 318 410 112 -242 -300 -38 232 220 -57 -297 -226 119 402 312 -115 -488 -425 40 485 500 76 -400 -505 -170 285 440 183 -205 -339 -110 202 257 5 -265 -246 68 365 323 -60 -447 -440 -11 459 525 116 -388 -529 -206 266 464 228 -179 -363 -168 173 282 58 -237 -260 31 334 320 -39 -413 -432 -32 440 528 135 -383 -548 -219 275 484 249 -177 -382 -200 148 298 100 -210 -268 3 314 314 -35 -403 -414 -22 432 517 125 -395 -557 -215 298 509 248 -199 -401 -211 147 308 119 -190 -268 -13 299 301 -44 -401 -390 15 445 488 84 -417 -552 -186 338 527 232 -237 -430 -202 176 320 117 -191 -260 -13 285 281 -62 -402 -355 66 469 452 11 -461 -525 -118 389 527 189 -295 -455 -176 222 336 97 -211 -252 9 277 243 -95 -395 -307 126 490 401 -83 -511 -479 -14 455 507 104 -362 -457 -125 281 352 61 -246 -243 49 286 193 -150 -382 -232 204 495 321 -191 -554 -408 117 526 452 -20 -437 -428 -37 340 340 6 -285 -225 96 294 138 -211 -366 -130 292 474 200 -308 -561 -296 258 575 358 -171 -506 -357 92 399 292 -79 -316 -182 150 292 71 -270 -332 -16 372 420 43 -421 -517 -129 402 571 212 -330 -537 -240 244 437 199 -188 -327 -103 210 261 -12 -306 -265 111 429 324 -137 -508 -412 84 522 486 5 -471 -497 -68 385 427 65 -300 -305 6 268 196 -117 -316 -150 232 421 171 -307 -528 -240 304 579 318 -231 -554 -361 144 478 337 -101 -382 -235 134 302 100 -222 -286 0 337 345 -29 -436 -448 -4 483 531 72 -453 -541 -133 363 486 153 -278 -384 -98 251 277 -23 -292 -203 162 383 190 -247 -486 -252 260 565 342 -215 -580 -397 149 518 376 -96 -411 -291 93 320 171 -165 -290 -56 287 333 -19 -410 -411 24 479 493 35 -472 -545 -113 410 525 143 -334 -433 -101 275 305 3 -270 -203 125 340 170 -245 -453 -198 311 554 257 -307 -591 -317 238 554 343 -165 -469 -295 140 372 179 -182 -294 -35 280 275 -74 -398 -323 113 499 415 -97 -546 -484 44 520 489 7 -433 -424 -19 342 312 -37 -301 -187 158 324 86 -301 -393 -46 403 483 78 -435 -556 -147 413 575 191 -349 -514 -176 282 395 97 -250 -274 28 291 201 -163 -391 -187 275 507 222 -321 -581 -281 293 589 329 -226 -536 -320 176 441 233 -181 -335 -91 241 264 -51 -344 -262 147 467 321 -188 -560 -398 171 585 434 -122 -533 -415 77 435 331 -82 -349 -205 158 306 62 -288 -315 50 420 369 -89 -508 -450 62 538 506 -11 -510 -497 -13 433 409 -7 -346 -274 81 301 142 -208 -327 -45 354 405 1 -465 -487 -9 506 542 55 -472 -536 -96 402 469 75 -338 -347 16 308 202 -153 -323 -96 293 396 55 -406 -495 -71 468 568 108 -456 -571 -135 395 499 120 -322 -382 -45 290 255 -88 -323 -148 249 398 88 -378 -487 -88 436 560 134 -436 -585 -171 390 538 154 -332 -422 -72 295 279 -55 -303 -166 204 376 110 -342 -480 -102 434 564 126 -449 -585 -158 401 545 162 -336 -449 -101 300 317 -30 -309 -185 191 362 98 -333 -448 -79 427 537 107 -460 -589 -136 440 562 132 -379 -460 -84 317 324 -22 -303 -192 171 350 95 -333 -431 -41 453 512 41 -498 -557 -73 474 549 92 -421 -474 -55 363 340 -48 -323 -181 189 329 57 -335 -384 9 462 469 -27 -539 -529 16 542 523 1 -478 -448 8 395 327 -75 -337 -172 202 322 22 -356 -344 91 491 393 -135 -567 -450 124 584 469 -100 -540 -417 105 454 292 -148 -352 -127 234 286 -36 -359 -278 165 497 313 -247 -600 -348 270 625 358 -247 -575 -322 214 479 231 -218 -367 -79 280 264 -105 -376 -192 266 480 177 -364 -573 -198 399 618 219 -392 -593 -197 355 491 116 -315 -342 13 309 201 -173 -355 -95 339 437 31 -475 -514 -6 536 550 12 -525 -526 -18 465 442 -17 -397 -300 115 345 120 -259 -319 39 404 330 -149 -529 -374 197 608 414 -206 -619 -404 203 555 322 -203 -440 -185 230 323 16 -305 -238 161 424 192 -318 -538 -178 412 606 179 -433 -611 -181 402 549 142 -364 -430 -35 338 272 -120 -339 -110 293 372 -11 -445 -430 72 551 486 -92 -596 -498 101 571 439 -116 -484 -311 155 379 143 -239 -297 40 365 253 -211 -501 -240 335 600 240 -388 -632 -240 380 599 209 -351 -500 -119 332 356 -29 -336 -190 212 362 47 -382 -415 39 514 477 -77 -589 -510 95 595 474 -114 -529 -364 145 423 204 -214 -324 -17 321 259 -166 -455 -221 320 570 204 -414 -624 -194 433 613 173 -409 -534 -110 374 396 -16 -352 -220 186 348 45 -361 -366 87 507 405 -161 -605 -437 195 637 422 -215 -591 -335 231 481 189 -257 -343 -9 314 225 -185 -411 -137 366 511 78 -496 -573 -41 548 572 16 -528 -508 18 466 379 -96 -398 -197 222 330 -9 -372 -281 193 504 256 -320 -603 -257 385 647 243 -405 -615 -185 394 501 70 -365 -330 80 343 148 -251 -353 7 429 386 -132 -574 -417 217 649 407 -256 -634 -351 261 550 244 -271 -424 -85 309 279 -122 -376 -135 329 444 20 -489 -498 47 582 522 -85 -605 -496 115 568 391 -169 -471 -215 243 348 5 -334 -233 201 439 153 -376 -540 -100 500 600 57 -556 -586 -7 539 487 -55 -467 -329 143 383 133 -268 -309 77 416 249 -277 -546 -200 416 620 163 -482 -627 -127 485 563 59 -454 -428 52 403 230 -209 -346 -12 369 297 -182 -512 -270 322 618 255 -409 -662 -218 446 616 138 -437 -485 -16 394 300 -135 -353 -99 304 335 -93 -479 -326 253 614 305 -365 -670 -264 411 638 196 -407 -529 -87 387 369 -71 -370 -167 261 355 -39 -448 -340 210 585 326 -323 -660 -302 381 657 240 -402 -575 -125 397 411 -40 -376 -203 225 353 2 -403 -341 172 559 338 -301 -662 -313 386 675 243 -418 -592 -134 404 439 -13 -374 -244 188 357 37 -381 -346 160 550 321 -316 -652 -285 405 669 223 -435 -604 -134 428 466 -4 -403 -268 186 367 38 -373 -322 176 529 282 -334 -631 -242 435 665 190 -480 -618 -93 479 473 -42 -430 -264 200 358 31 -355 -291 183 504 237 -369 -618 -179 493 653 104 -549 -593 -14 527 452 -91 -452 -253 216 364 21 -361 -267 218 495 169 -424 -583 -72 557 603 -4 -602 -547 79 574 422 -163 -492 -222 269 368 -24 -375 -217 269 463 73 -472 -515 45 603 530 -131 -660 -477 210 633 345 -277 -515 -145 331 342 -83 -374 -152 312 412 -24 -510 -436 175 651 419 -293 -701 -344 366 645 215 -393 -500 -48 388 304 -148 -377 -82 355 354 -142 -541 -315 334 654 246 -458 -676 -164 510 607 58 -500 -457 78 452 242 -240 -365 21 402 253 -271 -524 -143 466 591 41 -589 -594 49 631 517 -145 -594 -351 245 475 116 -334 -307 137 403 122 -371 -450 44 562 469 -186 -681 -435 300 701 329 -372 -613 -166 399 435 -33 -393 -214 243 371 -21 -445 -334 246 605 268 -426 -680 -175 535 650 64 -554 -528 60 509 334 -199 -419 -83 342 290 -187 -468 -140 434 541 -10 -605 -543 135 676 481 -230 -659 -349 308 551 148 -369 -369 99 397 135 -341 -390 98 534 352 -291 -660 -293 432 702 197 -514 -634 -56 528 462 -109 -467 -215 273 357 -59 -415 -223 313 522 86 -525 -574 53 660 545 -182 -691 -422 285 610 229 -350 -442 0 385 230 -243 -397 5 471 376 -234 -641 -306 421 705 199 -529 -657 -65 553 512 -82 -506 -293 236 404 20 -387 -256 266 495 81 -507 -532 90 662 502 -228 -707 -403 329 655 238 -394 -502 -15 421 270 -231 -393 5 443 321 -262 -595 -220 462 663 106 -592 -637 25 635 505 -168 -577 -281 298 429 4 -389 -224 272 435 8 -505 -438 194 669 390 -367 -733 -274 483 668 104 -520 -489 85 471 235 -268 -371 48 425 232 -328 -537 -68 559 571 -104 -699 -509 255 714 361 -358 -609 -156 409 416 -81 -416 -163 322 373 -116 -527 -281 378 645 144 -571 -656 7 657 558 -147 -638 -376 275 524 124 -371 -331 166 427 80 -435 -415 179 627 338 -392 -710 -220 531 684 72 -589 -545 99 557 309 -271 -434 -7 404 236 -296 -474 -8 543 470 -202 -696 -403 374 738 268 -491 -659 -76 529 456 -137 -477 -170 330 343 -144 -468 -164 421 539 -26 -632 -530 213 740 428 -370 -717 -238 463 559 5 -471 -304 228 402 4 -423 -281 293 560 118 -545 -606 68 706 538 -246 -734 -369 379 625 138 -439 -410 116 428 132 -355 -355 171 546 227 -453 -642 -52 649 614 -136 -723 -472 292 665 253 -390 -490 10 432 237 -281 -405 64 512 301 -363 -645 -136 591 656 -49 -700 -547 217 686 344 -345 -551 -79 422 318 -212 -428 -19 469 346 -288 -632 -197 534 674 16 -676 -593 161 699 412 -311 -598 -146 418 381 -154 -440 -84 423 371 -230 -608 -229 491 673 56 -660 -622 128 714 455 -300 -633 -194 414 426 -113 -444 -130 388 378 -188 -581 -244 463 667 67 -653 -631 127 728 472 -306 -663 -215 426 458 -87 -451 -163 359 378 -160 -554 -237 452 648 52 -662 -621 156 748 461 -340 -686 -208 448 479 -82 -460 -179 343 374 -151 -533 -217 453 625 11 -680 -586 212 771 424 -396 -700 -173 491 487 -100 -476 -179 341 366 -159 -516 -179 470 585 -56 -701 -529 293 784 354 -472 -704 -108 541 478 -145 -495 -163 360 350 -182 -500 -124 500 535 -146 -719 -443 398 787 250 -560 -682 -13 605 443 -216 -516 -123 391 324 -223 -482 -50 530 461 -251 -723 -322 509 758 108 -655 -628 117 660 379 -309 -528 -56 431 283 -276 -453 37 555 360 -367 -701 -165 622 690 -65 -737 -531 275 697 269 -421 -516 41 472 217 -342 -406 141 560 229 -478 -641 19 712 570 -264 -785 -379 448 698 116 -532 -462 166 498 121 -403 -334 254 538 70 -575 -527 224 761 386 -471 -775 -164 614 631 -85 -625 -353 312 491 -8 -458 -226 365 472 -110 -627 -355 428 738 146 -652 -683 94 738 484 -313 -660 -181 453 430 -159 -475 -84 452 355 -291 -618 -129 600 627 -137 -774 -491 375 781 250 -531 -613 44 561 302 -318 -438 84 492 185 -451 -523 134 701 413 -425 -786 -203 628 698 -55 -693 -456 297 591 106 -452 -332 263 468 -28 -548 -339 390 688 109 -664 -657 152 788 475 -385 -737 -189 526 508 -141 -520 -148 415 353 -253 -551 -76 586 531 -239 -775 -375 504 785 125 -658 -616 153 659 300 -383 -477 88 485 153 -437 -431 223 657 238 -553 -705 24 757 583 -289 -788 -323 486 628 -12 -549 -302 326 442 -104 -523 -186 481 554 -139 -732 -430 443 806 194 -648 -690 95 701 403 -347 -562 -20 483 258 -351 -456 134 610 271 -499 -690 5 746 593 -289 -817 -350 507 689 25 -589 -381 292 489 -31 -495 -223 426 526 -129 -702 -393 465 789 144 -696 -686 147 753 412 -393 -617 -37 514 298 -327 -452 116 572 228 -505 -632 86 763 511 -393 -831 -258 607 690 -59 -661 -377 344 517 -37 -498 -201 426 467 -197 -678 -268 556 729 -23 -778 -587 315 805 298 -523 -625 59 574 268 -374 -428 169 542 118 -551 -519 254 773 321 -576 -786 -27 752 595 -269 -731 -255 477 505 -139 -518 -116 467 365 -321 -625 -57 671 573 -294 -836 -349 574 779 34 -702 -523 274 629 132 -477 -351 285 497 -55 -597 -318 470 706 6 -764 -599 325 846 323 -567 -707 24 638 376 -335 -508 56 512 186 -464 -488 228 723 269 -601 -753 56 814 562 -369 -799 -228 563 565 -141 -568 -169 438 371 -279 -563 -12 647 467 -394 -813 -193 705 732 -146 -812 -449 428 687 62 -555 -361 306 480 -82 -552 -210 511 583 -176 -793 -400 545 830 72 -764 -626 265 749 257 -489 -506 154 527 101 -484 -356 351 635 17 -716 -548 372 868 267 -674 -754 99 762 429 -394 -609 -2 526 256 -388 -447 194 627 175 -607 -638 208 852 421 -562 -838 -64 744 569 -289 -677 -145 503 379 -282 -499 55 586 289 -495 -680 69 807 531 -446 -878 -201 701 675 -182 -716 -276 457 477 -177 -529 -61 535 368 -392 -689 -38 749 602 -350 -886 -307 651 753 -86 -737 -384 412 555 -80 -541 -163 480 424 -305 -682 -115 695 639 -276 -882 -376 608 801 -11 -747 -471 370 617 2 -545 -246 428 463 -232 -668 -164 651 656 -231 -872 -409 583 828 30 -752 -525 339 660 68 -542 -312 381 490 -176 -652 -198 620 654 -213 -866 -416 582 839 39 -767 -554 330 690 106 -544 -358 345 501 -132 -629 -212 596 646 -216 -863 -401 603 844 15 -796 -556 355 713 114 -557 -380 327 509 -110 -609 -205 581 620 -238 -857 -362 643 836 -39 -834 -537 407 736 90 -584 -381 336 506 -113 -589 -179 579 573 -278 -845 -297 690 806 -118 -875 -490 484 753 37 -630 -367 370 498 -139 -575 -129 587 510 -344 -818 -201 746 750 -226 -909 -412 577 751 -50 -685 -330 427 488 -188 -568 -66 604 426 -427 -777 -67 801 653 -364 -921 -288 680 716 -162 -730 -264 497 467 -252 -558 15 624 328 -519 -717 90 852 517 -520 -897 -118 782 635 -305 -753 -163 567 416 -329 -536 108 630 211 -605 -626 268 876 334 -685 -828 98 868 495 -475 -737 -15 633 328 -413 -485 211 612 68 -668 -493 442 854 113 -827 -698 341 914 293 -650 -669 176 677 191 -510 -394 333 559 -96 -699 -310 605 760 -141 -915 -494 583 888 38 -800 -532 389 680 14 -588 -265 451 466 -276 -677 -80 730 580 -410 -917 -216 791 758 -255 -879 -318 593 610 -199 -627 -95 552 324 -446 -594 176 793 323 -661 -810 129 925 511 -553 -848 -31 746 450 -410 -591 109 598 136 -579 -433 424 755 2 -841 -579 487 933 158 -803 -681 306 800 192 -595 -459 324 560 -94 -633 -198 625 595 -336 -889 -237 786 786 -255 -938 -372 628 718 -138 -697 -226 512 419 -331 -582 95 717 309 -632 -766 179 946 460 -645 -885 40 847 476 -474 -668 82 621 184 -526 -408 392 668 -65 -808 -457 587 896 1 -913 -612 476 873 98 -722 -470 395 590 -117 -612 -130 613 457 -447 -796 -12 867 603 -497 -951 -147 817 658 -344 -787 -125 625 390 -407 -535 204 674 103 -719 -550 463 912 116 -877 -707 394 934 220 -716 -608 296 674 46 -591 -278 497 520 -307 -772 -111 807 652 -438 -979 -205 834 733 -322 -860 -204 640 491 -341 -582 98 635 170 -635 -547 402 876 131 -861 -712 404 975 240 -768 -678 303 750 102 -614 -342 459 527 -271 -726 -86 783 590 -479 -951 -134 878 712 -385 -908 -189 703 535 -353 -629 69 632 176 -613 -497 440 829 19 -901 -610 538 972 100 -866 -626 416 787 49 -659 -332 468 498 -288 -672 0 780 461 -593 -892 54 968 580 -587 -921 -13 827 468 -482 -628 158 635 84 -626 -366 532 713 -182 -917 -393 726 887 -155 -973 -462 629 781 -133 -752 -228 572 429 -403 -605 181 779 216 -757 -714 367 999 269 -827 -790 293 907 253 -665 -553 330 628 -68 -651 -183 644 533 -452 -876 -37 931 639 -545 -986 -88 878 597 -452 -762 24 677 246 -541 -450 398 682 -108 -849 -385 703 872 -183 -1014 -465 694 858 -140 -848 -308 592 522 -333 -616 113 708 197 -710 -628 423 959 156 -905 -739 426 974 187 -783 -590 390 694 -54 -657 -183 611 452 -484 -773 115 939 457 -718 -931 137 998 474 -645 -789 154 761 206 -592 -410 435 597 -230 -791 -161 811 674 -466 -1016 -160 923 724 -440 -925 -106 760 450 -473 -585 235 666 6 -742 -373 648 800 -228 -1009 -399 781 885 -215 -960 -351 672 644 -294 -688 7 663 231 -633 -542 452 870 0 -960 -595 630 995 -7 -956 -545 561 773 -116 -724 -185 600 389 -484 -631 258 861 194 -854 -738 451 1045 193 -908 -715 432 877 60 -737 -360 525 519 -347 -686 96 829 332 -745 -817 302 1046 343 -832 -829 299 923 219 -704 -507 418 615 -195 -701 -59 769 454 -634 -877 170 1044 463 -771 -916 196 959 340 -673 -610 330 666 -74 -685 -171 691 520 -522 -887 60 1006 553 -697 -976 98 978 449 -644 -707 247 722 34 -679 -263 634 567 -448 -888 0 978 595 -655 -999 45 982 514 -614 -766 180 747 124 -650 -338 568 600 -374 -881 -55 952 626 -631 -1027 19 1007 553 -620 -814 152 776 172 -641 -377 524 602 -335 -849 -66 921 616 -621 -1021 15 1019 574 -630 -855 135 812 217 -645 -418 500 610 -317 -836 -55 918 587 -651 -1009 67 1043 541 -675 -861 162 832 220 -647 -424 482 594 -306 -802 -30 903 536 -686 -983 127 1075 498 -745 -870 224 878 194 -689 -421 505 578 -335 -773 36 901 448 -745 -924 237 1087 402 -819 -832 305 898 147 -721 -403 527 556 -363 -741 102 901 353 -816 -854 371 1103 272 -922 -771 439 913 43 -775 -339 578 504 -424 -685 199 875 215 -877 -734 516 1076 103 -1004 -668 578 906 -79 -829 -265 646 453 -496 -636 308 857 55 -943 -582 690 1014 -118 -1078 -493 743 839 -248 -850 -135 699 356 -563 -542 422 788 -120 -964 -388 836 902 -349 -1113 -286 903 737 -447 -858 29 763 229 -650 -428 553 694 -326 -951 -141 971 704 -606 -1066 -4 1015 547 -644 -790 220 778 73 -704 -286 654 554 -509 -880 124 1049 456 -846 -948 308 1086 287 -846 -657 452 752 -135 -732 -86 733 352 -687 -721 416 1028 123 -1023 -713 624 1038 -29 -972 -444 659 654 -344 -705 121 761 122 -812 -500 682 920 -245 -1120 -377 917 874 -403 -1012 -130 832 451 -565 -590 358 701 -157 -846 -186 876 666 -603 -1057 33 1092 571 -738 -913 222 914 185 -734 -405 568 568 -428 -785 162 975 311 -913 -836 490 1124 134 -1005 -643 597 840 -169 -799 -118 705 317 -646 -578 501 893 -120 -1060 -451 870 948 -346 -1104 -247 886 627 -515 -742 211 746 3 -778 -265 780 650 -566 -1020 61 1112 549 -806 -961 260 1006 234 -781 -503 522 616 -335 -736 125 883 248 -890 -738 575 1100 13 -1098 -596 729 904 -238 -898 -132 749 341 -629 -530 517 791 -248 -1019 -241 984 790 -582 -1107 -23 1032 528 -679 -753 306 765 -50 -750 -158 766 464 -685 -853 335 1114 246 -1025 -799 579 1052 -21 -954 -385 690 569 -459 -669 289 811 -30 -942 -404 852 886 -432 -1149 -183 1024 696 -600 -900 147 839 151 -719 -337 643 564 -526 -864 201 1075 340 -968 -874 511 1119 82 -993 -522 658 700 -349 -737 141 791 81 -863 -451 776 889 -387 -1151 -213 1039 747 -605 -979 99 902 250 -712 -429 570 592 -445 -828 171 1026 315 -966 -846 552 1141 50 -1055 -543 704 764 -338 -782 90 777 109 -813 -409 762 815 -452 -1119 -106 1098 678 -716 -994 187 970 227 -764 -440 576 573 -446 -764 235 974 176 -1006 -706 700 1097 -132 -1132 -430 839 746 -444 -806 145 778 48 -795 -292 801 666 -607 -1037 134 1161 468 -912 -911 413 1017 66 -862 -355 659 501 -525 -661 378 893 -63 -1046 -444 909 939 -447 -1161 -148 1015 591 -656 -765 319 772 -102 -791 -97 852 420 -798 -845 475 1149 94 -1119 -656 747 958 -247 -948 -133 785 337 -654 -494 570 733 -379 -1003 -39 1089 594 -832 -1029 303 1125 245 -908 -579 589 690 -347 -739 178 849 69 -945 -484 839 943 -424 -1190 -173 1073 676 -676 -890 250 859 35 -771 -211 744 439 -697 -773 457 1083 36 -1133 -612 826 998 -305 -1047 -164 856 427 -638 -547 502 696 -357 -917 49 1067 446 -938 -936 488 1172 91 -1048 -537 713 723 -394 -749 195 788 -12 -885 -302 891 740 -632 -1108 105 1176 472 -892 -842 444 917 -72 -823 -147 751 316 -733 -582 630 929 -287 -1163 -264 1076 792 -666 -1057 146 1004 243 -795 -437 623 557 -521 -748 351 993 24 -1096 -554 888 1004 -391 -1150 -162 973 528 -660 -666 410 710 -257 -811 60 952 309 -947 -785 643 1138 -96 -1169 -452 879 776 -485 -837 181 799 -3 -811 -193 860 524 -773 -932 412 1192 155 -1120 -681 745 939 -287 -927 -44 802 222 -733 -386 708 668 -567 -999 177 1172 379 -1014 -862 573 1061 -76 -968 -269 764 428 -624 -553 546 770 -368 -1030 -23 1128 562 -908 -999 421 1138 104 -980 -445 709 582 -509 -658 392 812 -203 -1007 -176 1051 682 -789 -1075 274 1165 261 -949 -594 621 700 -375 -727 231 820 -43 -958 -309 957 778 -672 -1134 145 1184 394 -925 -726 551 807 -266 -784 100 821 76 -912 -398 889 831 -592 -1160 66 1188 475 -903 -806 493 868 -175 -806 -3 793 163 -846 -449 808 846 -522 -1155 2 1176 541 -879 -872 442 925 -93 -832 -98 771 242 -790 -494 745 858 -477 -1158 -23 1183 572 -887 -918 436 976 -57 -863 -152 768 284 -754 -501 715 837 -473 -1134 -8 1182 555 -907 -925 447 1001 -42 -878 -186 750 311 -715 -496 679 800 -469 -1100 22 1182 524 -938 -921 484 1030 -52 -913 -205 761 331 -702 -486 674 768 -502 -1073 92 1197 450 -1004 -884 568 1044 -117 -949 -175 787 309 -708 -444 685 698 -556 -1011 196 1189 332 -1063 -808 662 1022 -201 -970 -128 808 278 -709 -397 693 621 -606 -941 305 1173 201 -1123 -707 783 996 -320 -998 -45 853 228 -743 -340 728 539 -686 -858 447 1145 18 -1189 -550 925 914 -484 -997 92 883 127 -770 -241 756 418 -757 -728 597 1062 -191 -1209 -346 1045 781 -649 -951 242 895 16 -789 -140 774 290 -813 -578 732 949 -408 -1198 -110 1153 604 -833 -873 430 893 -138 -813 -8 799 135 -867 -397 871 783 -649 -1127 182 1219 345 -1008 -711 643 825 -326 -788 158 780 -52 -875 -164 961 545 -858 -961 486 1193 39 -1121 -483 825 696 -515 -720 325 727 -232 -836 70 993 271 -1017 -728 771 1087 -300 -1175 -191 990 503 -707 -605 509 636 -428 -752 325 962 -52 -1114 -400 1027 859 -664 -1111 176 1075 213 -865 -398 677 464 -607 -581 570 824 -393 -1087 0 1173 506 -964 -899 545 1030 -123 -931 -136 781 241 -723 -351 744 587 -686 -925 401 1177 79 -1165 -570 876 863 -477 -903 173 815 -24 -780 -69 851 276 -913 -639 781 1018 -400 -1214 -110 1116 531 -811 -717 502 726 -327 -725 252 834 -109 -1000 -213 1052 662 -841 -1035 403 1154 71 -1010 -387 761 496 -584 -536 532 659 -476 -897 253 1119 169 -1128 -650 851 973 -416 -1030 33 893 174 -751 -252 724 366 -757 -626 682 966 -377 -1194 -108 1155 571 -860 -825 492 846 -227 -776 115 783 -27 -893 -189 982 569 -871 -967 507 1179 -19 -1111 -383 853 567 -596 -593 473 629 -435 -789 317 1017 0 -1134 -458 993 872 -614 -1054 178 984 124 -809 -247 704 307 -718 -464 732 763 -575 -1075 188 1206 301 -1055 -687 713 838 -377 -802 188 747 -120 -804 11 945 265 -999 -673 816 1037 -404 -1171 -60 1042 389 -789 -508 593 526 -537 -611 517 826 -366 -1078 6 1168 466 -992 -844 612 982 -225 -903 -10 777 92 -750 -165 827 378 -861 -728 691 1065 -296 -1193 -183 1051 535 -753 -664 491 649 -377 -661 342 804 -230 -1010 -77 1107 520 -951 -905 575 1062 -151 -983 -132 803 238 -704 -279 730 424 -765 -718 643 1042 -293 -1204 -181 1099 575 -799 -747 489 733 -313 -693 267 768 -195 -947 -43 1075 443 -988 -851 656 1073 -224 -1040 -120 855 272 -701 -300 677 384 -726 -613 673 934 -403 -1163 -38 1148 474 -895 -724 563 755 -331 -694 255 707 -220 -855 66 1025 274 -1040 -694 807 1006 -394 -1072 4 932 220 -746 -277 674 314 -719 -476 742 780 -586 -1080 213 1196 248 -1052 -594 747 718 -468 -685 338 660 -319 -765 249 967 0 -1100 -406 1016 806 -693 -1018 288 986 18 -826 -140 713 165 -739 -257 827 510 -807 -857 565 1122 -145 -1153 -279 950 532 -675 -583 491 552 -454 -609 457 804 -335 -1045 10 1142 423 -990 -781 651 919 -299 -852 90 736 -38 -725 4 841 158 -955 -489 900 864 -613 -1097 189 1086 176 -891 -357 687 377 -611 -392 652 540 -667 -822 502 1095 -132 -1181 -307 1018 626 -710 -727 444 675 -325 -640 324 739 -278 -944 52 1097 333 -1042 -730 755 955 -374 -947 78 808 37 -707 -48 746 111 -869 -345 913 702 -745 -1015 375 1122 37 -997 -317 767 399 -606 -380 594 430 -650 -633 611 927 -366 -1138 -39 1125 440 -891 -668 587 686 -382 -619 336 626 -352 -783 264 1000 13 -1109 -419 989 777 -669 -928 314 869 -93 -739 37 695 -39 -798 -65 943 345 -964 -719 758 1008 -381 -1075 8 936 210 -741 -249 652 237 -703 -334 788 593 -744 -918 481 1128 -76 -1113 -297 899 486 -649 -497 516 456 -533 -525 575 746 -486 -1010 193 1151 216 -1058 -567 781 718 -489 -682 328 605 -318 -633 339 810 -230 -1022 -73 1094 469 -941 -786 614 892 -287 -809 113 686 -94 -673 106 805 7 -966 -299 988 672 -786 -949 428 1008 -84 -877 -100 712 119 -657 -102 750 203 -870 -475 854 817 -621 -1056 242 1074 111 -900 -294 693 307 -604 -275 662 354 -751 -599 712 912 -462 -1112 75 1097 280 -891 -461 649 460 -525 -408 556 461 -625 -677 573 956 -320 -1133 -68 1089 422 -858 -597 586 583 -433 -511 440 536 -498 -716 446 970 -199 -1124 -181 1065 531 -811 -703 520 682 -339 -587 325 575 -377 -724 334 950 -104 -1096 -268 1031 615 -772 -786 457 760 -254 -642 220 599 -268 -717 240 921 -28 -1060 -327 1000 672 -737 -852 410 822 -182 -689 127 618 -174 -699 163 886 22 -1025 -358 976 706 -721 -894 385 875 -133 -734 57 628 -99 -677 108 848 47 -994 -364 965 710 -728 -920 384 916 -113 -771 10 645 -46 -661 70 812 50 -964 -342 964 691 -752 -923 414 946 -116 -807 -14 662 -7 -642 53 774 33 -939 -298 970 643 -792 -904 467 959 -152 -840 -10 679 6 -629 51 736 -1 -905 -225 977 568 -844 -855 542 956 -214 -864 18 697 2 -618 60 699 -47 -872 -140 982 464 -902 -778 634 932 -303 -879 70 717 -17 -610 81 661 -102 -830 -40 978 341 -961 -675 738 881 -414 -877 149 734 -58 -608 110 621 -161 -780 70 961 196 -1006 -540 846 795 -540 -855 258 745 -124 -605 151 582 -226 -720 187 927 33 -1037 -371 945 672 -685 -800 388 738 -212 -600 208 543 -292 -649 306 867 -147 -1036 -171 1030 503 -830 -702 540 701 -326 -580 282 495 -363 -563 427 773 -333 -997 62 1079 286 -955 -550 698 621 -459 -537 371 436 -435 -459 537 647 -518 -903 308 1070 25 -1045 -337 841 486 -597 -457 464 353 -499 -330 624 480 -681 -747 557 990 -264 -1064 -72 940 291 -718 -327 556 242 -551 -180 679 272 -804 -524 778 816 -558 -996 233 972 44 -800 -152 623 98 -573 -12 687 40 -860 -245 935 555 -820 -819 540 909 -239 -817 64 644 -67 -560 162 636 -203 -831 72 997 216 -1004 -535 815 734 -528 -737 303 606 -244 -492 327 519 -420 -706 386 937 -164 -1066 -163 995 445 -773 -555 530 490 -411 -369 461 342 -590 -485 651 743 -537 -975 252 1043 65 -918 -275 700 297 -540 -198 539 119 -676 -189 823 428 -830 -720 648 917 -344 -923 74 772 37 -596 14 543 -122 -654 135 851 31 -985 -328 937 616 -714 -756 434 709 -248 -560 236 458 -346 -515 436 719 -381 -945 144 1049 174 -958 -421 728 496 -505 -409 424 286 -503 -272 651 431 -716 -696 601 927 -327 -993 25 872 155 -666 -162 529 49 -555 32 717 37 -886 -274 921 572 -767 -782 490 804 -239 -675 139 519 -205 -473 331 597 -372 -825 234 1002 50 -1012 -345 839 513 -594 -496 419 367 -413 -264 544 314 -680 -525 685 789 -503 -963 209 950 54 -782 -162 586 101 -506 25 593 -73 -780 -52 929 322 -911 -600 715 755 -441 -723 238 569 -204 -438 312 446 -442 -620 450 857 -274 -1012 -19 982 288 -794 -404 568 348 -444 -211 495 137 -659 -224 797 466 -781 -733 588 889 -304 -857 75 688 -9 -521 101 485 -236 -616 270 831 -126 -986 -153 970 426 -785 -565 535 525 -372 -376 377 263 -517 -306 664 507 -678 -769 511 940 -231 -930 -24 764 127 -569 -59 480 -84 -563 156 760 -60 -931 -187 952 467 -792 -641 539 636 -334 -492 286 346 -396 -328 558 482 -618 -729 501 930 -244 -968 -31 831 183 -622 -161 480 23 -503 93 674 -64 -863 -136 943 416 -838 -632 600 685 -363 -571 255 401 -321 -320 476 410 -594 -633 553 865 -343 -973 61 896 149 -697 -191 512 77 -463 70 584 -115 -786 -12 930 269 -909 -530 720 656 -470 -604 298 442 -292 -301 431 311 -588 -482 638 731 -510 -916 251 929 6 -782 -127 576 78 -455 78 502 -195 -685 161 884 39 -965 -313 867 521 -640 -565 418 445 -330 -278 410 200 -587 -287 721 513 -703 -755 514 881 -248 -828 45 646 -6 -471 119 423 -281 -544 355 764 -255 -944 15 973 251 -827 -400 598 374 -426 -225 414 74 -556 -54 749 203 -854 -459 789 683 -571 -756 324 661 -178 -474 205 338 -360 -359 518 536 -553 -775 415 933 -157 -923 -79 757 177 -547 -107 430 -59 -482 189 667 -163 -870 -26 955 290 -863 -490 644 529 -428 -408 336 230 -415 -132 600 200 -758 -411 772 658 -615 -803 365 772 -158 -608 101 420 -206 -349 390 445 -502 -665 457 877 -253 -957 -7 863 184 -658 -197 468 63 -420 113 540 -189 -751 98 921 130 -935 -380 783 518 -550 -484 373 321 -350 -150 486 103 -683 -226 806 464 -764 -684 572 777 -327 -691 165 504 -172 -339 320 315 -504 -459 586 691 -500 -880 277 918 -32 -788 -103 580 67 -425 96 420 -266 -576 317 795 -196 -949 -43 939 276 -771 -378 547 310 -400 -135 416 -27 -579 51 784 92 -902 -334 851 548 -651 -619 423 519 -287 -330 319 174 -489 -169 681 329 -765 -566 682 755 -463 -791 233 665 -111 -463 162 316 -337 -322 518 488 -578 -722 467 884 -241 -890 11 737 90 -526 -23 383 -158 -402 331 573 -374 -794 245 935 -9 -913 -209 744 291 -523 -210 385 21 -413 147 586 -177 -799 40 921 197 -880 -406 692 473 -469 -375 339 178 -371 -16 547 -6 -752 -136 864 371 -805 -568 607 622 -382 -511 255 311 -296 -147 469 129 -669 -274 772 506 -704 -691 504 736 -278 -617 153 410 -196 -246 372 224 -568 -368 668 598 -599 -782 394 821 -169 -694 43 483 -87 -318 263 294 -463 -434 560 658 -489 -839 288 878 -60 -749 -64 533 21 -366 151 337 -356 -470 455 691 -391 -870 191 909 36 -785 -167 573 131 -391 42 355 -246 -480 355 699 -301 -884 108 927 122 -810 -258 594 230 -409 -63 355 -145 -471 265 684 -222 -874 39 930 190 -819 -337 608 321 -410 -157 346 -52 -446 186 653 -163 -849 -12 918 237 -824 -396 616 394 -411 -244 328 28 -410 123 611 -120 -815 -35 902 260 -826 -430 625 450 -414 -312 310 97 -370 73 562 -97 -770 -40 883 261 -833 -444 643 486 -423 -366 299 152 -337 33 511 -86 -728 -24 865 237 -840 -435 670 503 -452 -406 301 201 -307 1 466 -85 -684 6 846 193 -854 -403 709 501 -489 -436 318 239 -293 -25 425 -90 -646 45 825 137 -871 -353 757 480 -546 -450 353 274 -289 -52 392 -97 -599 90 802 65 -885 -283 806 440 -607 -450 398 300 -297 -77 359 -102 -551 140 767 -18 -889 -194 852 378 -673 -428 456 315 -318 -99 331 -107 -496 190 717 -111 -875 -82 885 287 -739 -380 519 309 -345 -112 310 -111 -436 242 651 -214 -841 47 898 164 -795 -300 588 281 -384 -112 296 -119 -374 292 569 -322 -780 196 889 10 -837 -183 652 218 -429 -92 292 -131 -312 340 475 -427 -693 352 847 -162 -853 -33 706 125 -480 -55 300 -149 -256 376 370 -519 -580 504 769 -349 -832 141 738 1 -525 7 311 -165 -202 397 255 -586 -435 638 643 -533 -766 331 730 -147 -553 86 320 -184 -154 399 133 -620 -265 735 470 -692 -638 518 670 -311 -543 181 318 -209 -103 382 7 -611 -71 784 251 -811 -448 684 547 -473 -487 292 289 -240 -52 344 -114 -561 132 769 1 -869 -202 807 357 -618 -371 402 230 -274 6 297 -225 -465 322 685 -261 -843 82 860 109 -721 -199 500 137 -307 66 241 -308 -334 479 534 -503 -732 375 824 -175 -752 17 557 6 -324 128 175 -360 -177 580 320 -683 -527 632 678 -456 -693 258 549 -145 -316 186 99 -368 -4 603 63 -778 -238 810 427 -691 -526 483 464 -298 -266 236 19 -333 166 538 -205 -752 95 868 96 -828 -257 649 292 -425 -167 269 -65 -257 305 390 -441 -601 423 780 -270 -829 78 717 46 -496 -24 272 -145 -149 393 180 -600 -343 681 542 -605 -673 420 652 -233 -483 144 238 -210 -26 405 -60 -642 -11 806 188 -827 -369 693 445 -482 -371 301 160 -241 95 339 -282 -544 323 754 -217 -866 32 819 127 -634 -163 401 43 -232 190 200 -435 -315 584 516 -582 -688 439 742 -244 -637 103 417 -102 -172 248 14 -481 -6 700 136 -801 -325 746 464 -569 -467 360 318 -228 -69 242 -173 -396 309 622 -289 -802 146 850 37 -742 -152 527 120 -303 54 178 -307 -199 534 354 -637 -553 581 693 -411 -691 222 536 -120 -293 163 60 -344 63 586 -33 -779 -119 835 301 -736 -408 534 367 -328 -183 222 -80 -263 309 434 -415 -647 371 797 -212 -807 33 663 59 -428 -4 201 -192 -83 444 117 -652 -271 732 459 -656 -574 473 543 -281 -364 180 106 -228 133 407 -255 -635 219 809 -72 -848 -105 730 201 -514 -153 291 -35 -168 297 194 -526 -347 634 544 -583 -681 418 679 -232 -523 123 273 -156 -29 328 -116 -566 108 767 24 -844 -200 758 315 -561 -296 341 127 -198 133 201 -384 -337 531 538 -522 -702 384 737 -201 -622 74 390 -76 -132 227 -42 -467 77 695 29 -816 -205 784 346 -617 -368 401 237 -234 9 191 -277 -296 467 492 -511 -682 413 770 -237 -706 80 506 -38 -245 144 31 -363 58 610 2 -781 -160 807 325 -686 -397 476 323 -275 -110 176 -163 -225 399 389 -510 -596 470 733 -316 -735 142 579 -44 -332 82 81 -260 76 506 -85 -724 -30 823 205 -764 -327 584 325 -361 -172 202 -85 -170 354 278 -534 -470 571 651 -465 -722 284 640 -130 -425 88 158 -185 67 402 -165 -639 121 804 30 -827 -189 696 266 -476 -196 256 -6 -128 282 144 -523 -282 650 471 -621 -604 472 611 -280 -466 151 209 -147 63 283 -259 -504 310 716 -226 -824 65 779 77 -597 -113 349 5 -132 225 31 -490 -75 698 221 -765 -391 686 486 -498 -441 294 251 -170 23 185 -289 -326 456 532 -471 -704 356 756 -183 -655 51 429 -32 -158 158 -58 -384 148 628 -97 -790 -50 812 201 -683 -269 458 192 -237 17 107 -293 -114 543 245 -677 -426 664 564 -518 -577 324 439 -176 -188 149 -97 -255 315 457 -398 -667 338 787 -187 -761 33 589 37 -331 31 80 -226 73 483 -89 -705 -22 807 182 -756 -299 577 296 -346 -152 158 -108 -91 387 162 -601 -324 677 496 -603 -587 428 537 -243 -343 139 61 -164 210 315 -387 -530 420 713 -322 -783 158 699 -22 -486 -6 213 -105 19 325 -142 -576 122 763 6 -817 -162 718 249 -503 -212 265 30 -91 237 42 -508 -125 689 286 -725 -439 618 497 -422 -408 231 185 -130 103 162 -371 -311 528 509 -538 -664 422 699 -247 -581 110 342 -79 -55 183 -185 -387 304 617 -284 -776 156 797 -1 -665 -90 428 56 -163 114 -35 -366 108 617 -44 -776 -99 791 239 -659 -291 435 205 -209 11 65 -293 -54 555 162 -709 -329 716 465 -583 -493 381 375 -200 -131 116 -164 -163 422 320 -565 -510 555 645 -427 -659 249 520 -113 -266 85 -31 -188 274 386 -394 -602 372 743 -245 -749 89 604 9 -351 15 73 -168 143 404 -232 -643 191 792 -57 -799 -85 659 153 -417 -90 162 -100 18 367 -77 -620 7 777 137 -787 -274 650 318 -426 -225 200 9 -51 279 32 -544 -131 707 288 -721 -422 596 453 -393 -344 196 109 -86 191 103 -463 -231 628 409 -646 -548 529 578 -341 -459 174 218 -99 83 149 -354 -302 515 501 -530 -651 424 684 -254 -563 111 321 -61 -22 139 -247 -319 404 533 -421 -700 318 740 -161 -628 37 393 -11 -99 115 -159 -318 311 553 -326 -732 226 789 -78 -690 -35 465 48 -185 74 -66 -295 209 546 -223 -742 124 809 22 -725 -127 513 128 -242 2 2 -236 140 500 -150 -713 50 801 91 -735 -194 542 192 -284 -56 52 -185 84 464 -91 -692 -8 800 153 -755 -258 578 260 -333 -127 109 -117 28 405 -36 -648 -62 772 207 -748 -320 590 328 -357 -198 136 -40 3 336 -18 -595 -77 742 228 -741 -344 603 366 -383 -250 164 17 -25 280 3 -552 -93 724 243 -745 -372 629 410 -421 -313 202 88 -53 205 19 -489 -97 682 246 -732 -384 637 439 -443 -360 222 151 -63 140 9 -433 -75 651 216 -730 -365 662 438 -482 -385 266 200 -89 85 18 -386 -63 622 195 -732 -347 691 441 -525 -417 309 254 -118 13 19 -317 -38 577 152 -715 -304 704 415 -564 -419 349 287 -142 -36 13 -268 -2 542 94 -715 -243 740 369 -623 -402 416 306 -197 -84 32 -209 15 497 46 -698 -183 759 320 -671 -382 474 322 -240 -132 46 -146 47 439 -20 -669 -91 767 232 -715 -321 535 299 -293 -149 73 -103 66 397 -85 -647 0 782 135 -767 -248 611 269 -370 -166 118 -53 65 330 -136 -591 91 761 28 -785 -154 662 215 -428 -161 157 -11 73 264 -198 -529 205 729 -110 -796 -22 710 118 -495 -122 214 5 53 209 -238 -464 296 679 -236 -783 110 740 16 -553 -76 274 23 24 135 -262 -361 380 582 -372 -721 265 721 -120 -575 10 311 8 1 87 -280 -266 461 475 -504 -634 427 681 -276 -587 122 355 -31 -49 46 -262 -162 492 337 -599 -503 563 590 -419 -546 234 368 -79 -79 10 -239 -45 514 169 -674 -325 690 442 -572 -455 370 337 -160 -100 7 -203 46 495 12 -704 -136 773 265 -691 -331 493 286 -241 -120 13 -142 130 428 -159 -665 88 782 37 -750 -143 578 175 -313 -93 31 -95 193 347 -312 -586 307 742 -209 -763 73 634 27 -383 -45 75 -48 215 226 -413 -436 486 610 -433 -681 292 612 -135 -402 25 100 -3 221 87 -484 -241 635 407 -638 -516 518 511 -325 -375 131 120 -3 193 -32 -488 -33 693 163 -760 -287 675 349 -480 -297 228 126 3 134 -153 -419 194 657 -133 -781 14 751 95 -582 -141 312 79 -18 85 -233 -311 378 541 -401 -699 315 731 -174 -615 44 370 17 -54 16 -260 -142 493 320 -603 -482 575 565 -436 -523 247 347 -71 -66 -31 -255 34 538 51 -720 -183 760 299 -650 -340 436 263 -181 -76 -47 -187 187 468 -218 -683 153 781 -35 -728 -71 537 114 -248 -60 -59 -95 313 307 -462 -515 483 652 -395 -666 243 538 -92 -285 2 -37 -4 350 92 -589 -237 695 379 -657 -452 502 416 -277 -255 57 -5 98 307 -158 -579 116 750 -13 -780 -100 660 166 -419 -141 125 9 154 199 -350 -436 432 624 -395 -711 272 660 -126 -467 11 173 29 158 26 -450 -152 634 305 -684 -427 594 456 -406 -365 180 156 20 130 -139 -431 160 671 -91 -789 -23 757 126 -586 -164 312 106 -7 46 -256 -262 427 479 -471 -632 403 671 -263 -567 106 337 4 -22 -39 -305 -17 571 142 -718 -277 721 373 -587 -374 361 263 -110 -47 -105 -228 230 501 -250 -702 185 772 -68 -692 -39 478 88 -177 -49 -147 -80 415 257 -575 -435 601 554 -504 -561 332 435 -134 -194 -24 -116 101 423 -89 -663 1 776 112 -738 -202 561 216 -292 -132 -7 -42 263 269 -421 -492 463 647 -397 -684 259 577 -107 -345 -11 30 48 299 -1 -569 -108 719 238 -729 -333 595 343 -367 -247 98 50 142 206 -300 -467 352 665 -303 -745 188 676 -60 -474 -30 172 47 162 19 -455 -148 641 297 -695 -411 609 440 -417 -358 179 165 51 104 -213 -392 278 628 -247 -757 149 741 -34 -578 -55 303 72 24 -6 -332 -129 560 292 -661 -429 622 491 -471 -440 251 272 -27 -14 -147 -283 240 552 -235 -729 155 771 -42 -660 -52 422 91 -107 -47 -215 -74 481 238 -631 -393 645 489 -534 -482 339 358 -107 -129 -93 -160 219 450 -254 -671 201 769 -101 -720 -9 529 78 -237 -76 -94 -5 394 147 -600 -306 677 428 -618 -471 448 402 -213 -223 -17 -38 200 325 -293 -575 289 729 -209 -745 91 614 15 -361 -70 32 53 294 37 -557 -171 700 301 -703 -389 573 383 -346 -277 84 72 159 187 -325 -442 391 635 -359 -714 249 652 -112 -458 -10 162 73 175 -67 -479 -10 691 120 -768 -227 693 284 -495 -256 216 142 80 50 -328 -275 481 479 -519 -609 447 621 -299 -501 121 266 39 43 -135 -360 156 621 -104 -769 10 769 89 -624 -148 360 142 -37 -56 -276 -90 521 257 -650 -403 642 477 -514 -449 304 308 -65 -74 -147 -206 287 474 -335 -669 292 745 -188 -676 62 470 47 -169 -98 -169 85 478 -5 -690 -105 767 209 -697 -263 499 243 -218 -135 -80 -42 340 252 -510 -445 561 569 -495 -584 339 480 -140 -259 -50 -33 191 339 -257 -597 238 748 -158 -760 50 623 48 -366 -96 37 80 293 -2 -564 -113 716 232 -726 -313 601 325 -369 -246 79 84 200 129 -420 -351 533 528 -530 -611 426 573 -254 -413 60 156 110 153 -217 -447 248 668 -203 -764 110 715 -2 -524 -79 229 110 108 -78 -424 -9 657 124 -762 -230 717 290 -542 -278 274 184 29 -15 -306 -184 502 378 -587 -515 548 554 -408 -481 203 297 15 -31 -197 -263 311 523 -341 -697 288 744 -180 -645 51 420 59 -108 -125 -230 128 526 -73 -719 -15 778 107 -687 -169 462 176 -159 -115 -168 -3 453 153 -643 -296 701 397 -626 -419 437 347 -176 -186 -97 -37 327 277 -477 -484 518 603 -454 -611 309 494 -121 -269 -63 -27 206 330 -280 -583 278 731 -211 -746 100 616 14 -362 -102 37 139 299 -120 -579 56 751 37 -777 -124 656 176 -415 -172 97 107 230 9 -503 -151 672 281 -709 -365 610 374 -400 -298 121 144 165 62 -401 -277 551 456 -586 -555 505 549 -338 -429 120 212 99 61 -278 -336 382 561 -397 -684 328 676 -201 -536 48 286 94 28 -195 -349 230 609 -209 -759 135 766 -40 -627 -55 368 121 -43 -138 -297 105 574 -33 -744 -57 770 139 -648 -186 405 181 -90 -118 -240 10 515 122 -693 -242 735 326 -636 -339 421 283 -132 -155 -168 -21 430 211 -599 -372 649 466 -576 -470 396 376 -151 -198 -107 -34 331 275 -481 -477 527 593 -471 -599 328 486 -125 -271 -85 -3 262 288 -379 -526 411 673 -364 -693 248 579 -93 -350 -65 51 193 263 -269 -536 279 707 -230 -745 134 640 -22 -413 -87 101 164 233 -191 -526 170 722 -110 -785 25 702 59 -484 -127 176 154 166 -139 -474 85 692 -7 -780 -77 718 141 -520 -172 227 156 109 -99 -423 6 657 96 -763 -186 724 240 -552 -247 277 197 49 -100 -361 -25 604 154 -732 -257 719 312 -574 -304 323 230 -15 -101 -290 -53 534 211 -675 -331 686 391 -566 -373 340 281 -53 -131 -239 -52 484 236 -637 -380 666 453 -572 -439 374 343 -108 -173 -173 -30 417 237 -577 -396 626 489 -558 -484 384 386 -140 -208 -125 -13 360 238 -528 -423 592 529 -544 -540 393 447 -170 -268 -82 37 316 205 -489 -409 568 539 -539 -563 413 486 -209 -312 -30 77 257 172 -437 -395 531 542 -521 -590 413 524 -228 -360 2 125 226 133 -410 -369 522 538 -529 -606 440 560 -270 -413 50 186 179 73 -372 -317 495 504 -527 -594 459 571 -306 -441 95 227 135 32 -338 -283 478 480 -530 -588 483 590 -342 -481 136 283 99 -34 -313 -218 476 428 -551 -559 524 581 -401 -496 202 321 35 -87 -269 -158 451 373 -551 -516 549 561 -445 -502 252 349 -10 -134 -236 -103 445 318 -573 -471 598 537 -509 -505 325 383 -79 -193 -186 -27 423 236 -580 -395 634 478 -570 -471 398 380 -152 -219 -131 25 390 168 -578 -325 664 421 -622 -437 465 375 -217 -251 -76 85 363 85 -584 -235 702 335 -690 -374 552 347 -308 -263 6 138 304 1 -557 -132 708 230 -730 -283 617 289 -383 -242 74 166 250 -66 -529 -36 714 125 -769 -187 678 224 -461 -222 156 195 180 -142 -483 80 699 -11 -787 -54 727 111 -532 -158 243 184 95 -191 -409 179 648 -141 -765 82 737 -6 -572 -78 302 162 21 -230 -339 270 590 -274 -730 229 736 -143 -606 23 372 117 -71 -253 -233 356 487 -406 -647 391 682 -303 -594 153 400 33 -142 -230 -131 399 369 -503 -529 522 592 -443 -543 277 398 -49 -194 -201 -31 429 236 -590 -390 648 462 -589 -455 415 372 -158 -237 -137 77 415 78 -626 -200 728 279 -697 -304 534 283 -267 -226 -48 147 367 -64 -618 -16 755 82 -754 -136 612 172 -354 -194 32 208 298 -205 -572 185 741 -144 -769 76 660 13 -433 -119 133 229 182 -317 -457 369 636 -366 -694 300 626 -170 -448 -6 200 201 73 -380 -313 504 486 -549 -562 494 535 -340 -419 112 244 156 -45 -411 -138 606 279 -700 -359 669 374 -511 -332 253 250 59 -152 -370 55 616 31 -754 -94 752 138 -613 -171 359 195 -37 -211 -287 217 559 -207 -723 174 753 -110 -644 14 424 108 -131 -242 -170 360 429 -436 -601 448 656 -379 -591 237 435 -27 -214 -208 -17 428 224 -588 -368 651 434 -597 -424 429 346 -170 -233 -132 107 425 8 -646 -96 755 157 -724 -189 561 207 -290 -216 -37 221 357 -220 -606 209 746 -172 -749 103 615 2 -380 -133 84 274 205 -400 -441 476 582 -480 -611 395 531 -229 -373 -2 169 256 37 -485 -207 642 317 -690 -363 610 348 -414 -293 127 219 194 -143 -486 77 695 -23 -781 -22 726 76 -535 -137 255 210 64 -287 -362 346 579 -374 -685 342 662 -243 -525 80 308 125 -65 -337 -164 517 337 -623 -434 618 443 -497 -387 275 287 16 -173 -322 69 579 13 -741 -70 768 112 -657 -148 425 188 -118 -240 -204 295 476 -332 -657 334 708 -280 -633 164 454 8 -216 -215 -32 416 245 -565 -387 631 443 -584 -424 422 347 -167 -242 -137 135 431 -49 -657 -14 767 59 -740 -97 576 142 -308 -205 -5 278 309 -345 -542 388 665 -374 -665 293 552 -138 -359 -77 132 309 80 -516 -242 654 336 -677 -360 582 332 -364 -273 71 211 245 -162 -522 125 711 -95 -765 56 680 9 -478 -105 200 233 94 -365 -347 473 520 -518 -584 479 545 -342 -427 120 267 153 -106 -423 -27 638 119 -748 -164 724 184 -565 -195 299 216 18 -248 -324 291 559 -318 -683 308 684 -239 -560 101 357 98 -120 -313 -99 515 263 -650 -356 675 375 -578 -345 366 286 -69 -231 -244 189 523 -170 -705 152 760 -112 -676 42 479 74 -216 -227 -61 389 291 -521 -443 583 496 -544 -463 395 368 -155 -251 -139 146 427 -63 -651 14 758 17 -730 -51 572 109 -313 -197 15 308 266 -421 -476 491 579 -494 -573 402 481 -216 -335 -42 178 320 -45 -567 -42 724 90 -754 -113 649 136 -424 -180 130 248 176 -334 -429 407 581 -437 -622 391 553 -257 -408 41 229 220 -59 -476 -64 667 136 -748 -168 696 174 -514 -193 240 235 70 -299 -353 369 557 -415 -644 404 615 -309 -489 133 311 110 -134 -371 -16 592 113 -724 -155 729 168 -600 -174 360 204 -57 -260 -241 336 478 -400 -611 417 624 -360 -535 211 374 11 -197 -274 41 520 67 -697 -122 754 140 -674 -154 472 184 -189 -249 -114 336 375 -425 -547 473 603 -448 -551 327 428 -117 -271 -150 129 421 -28 -641 -24 747 47 -722 -66 566 109 -311 -192 22 308 244 -431 -438 519 525 -531 -513 439 427 -245 -310 -27 200 320 -124 -571 88 728 -73 -752 50 643 8 -428 -120 163 277 91 -447 -289 584 395 -637 -416 580 371 -403 -305 139 247 169 -222 -448 226 643 -241 -714 226 654 -158 -489 16 271 182 -52 -405 -119 593 221 -697 -255 684 245 -537 -228 284 235 18 -276 -305 344 520 -405 -625 418 609 -350 -499 187 344 52 -188 -325 68 567 -2 -723 -21 752 32 -646 -62 428 143 -157 -268 -110 418 316 -545 -427 600 444 -551 -391 386 309 -126 -245 -173 211 448 -216 -643 235 706 -226 -648 158 485 -18 -271 -186 64 416 90 -611 -174 718 197 -699 -190 551 190 -303 -227 6 306 268 -408 -463 491 549 -511 -530 433 436 -246 -315 -16 214 305 -153 -554 142 704 -146 -724 129 615 -59 -413 -79 177 271 35 -474 -182 632 250 -696 -253 630 229 -443 -218 171 247 127 -316 -378 404 535 -465 -579 450 520 -336 -401 128 272 146 -177 -422 130 635 -123 -736 130 703 -100 -550 4 328 159 -96 -361 -89 559 199 -686 -232 699 219 -582 -200 354 215 -68 -277 -212 375 418 -469 -523 512 517 -458 -436 295 322 -45 -229 -244 183 500 -181 -667 201 705 -196 -619 126 441 21 -230 -234 41 461 76 -646 -127 732 128 -685 -122 512 147 -258 -230 -18 360 248 -499 -388 594 426 -597 -389 479 318 -256 -264 -32 255 315 -293 -529 347 630 -373 -607 327 491 -183 -332 -43 188 310 -99 -545 67 698 -78 -720 78 611 -28 -408 -94 173 275 34 -475 -167 636 219 -699 -209 636 186 -449 -192 184 253 95 -362 -319 484 445 -563 -468 549 411 -419 -326 186 264 103 -253 -375 289 568 -344 -641 363 596 -303 -464 144 308 94 -175 -361 108 584 -94 -708 113 700 -107 -568 39 361 109 -142 -311 -35 521 127 -670 -148 706 130 -611 -118 405 163 -141 -268 -112 416 292 -553 -372 622 364 -578 -310 411 257 -153 -254 -134 308 378 -397 -524 465 554 -466 -488 361 374 -152 -272 -122 219 392 -228 -591 271 672 -295 -624 249 487 -112 -310 -103 165 359 -81 -579 67 706 -86 -698 88 569 -31 -361 -112 141 310 27 -518 -114 668 126 -704 -100 610 96 -405 -146 148 270 90 -430 -249 580 312 -649 -294 600 246 -426 -221 170 252 106 -344 -327 463 447 -546 -460 539 397 -416 -311 188 260 91 -271 -351 334 527 -409 -581 434 527 -364 -411 189 289 64 -220 -339 213 549 -256 -652 295 626 -273 -501 157 334 48 -193 -302 116 531 -107 -674 138 688 -154 -577 97 391 50 -192 -265 46 489 20 -657 -16 711 -10 -630 6 445 75 -216 -235 11 434 115 -611 -151 696 128 -657 -101 493 123 -253 -217 10 375 172 -544 -258 655 255 -655 -209 524 182 -297 -217 31 323 194 -465 -331 589 357 -620 -315 532 251 -326 -229 65 276 193 -384 -372 500 441 -561 -406 513 325 -348 -258 93 248 176 -309 -389 408 497 -481 -490 472 405 -350 -300 120 242 150 -254 -391 325 535 -403 -559 420 480 -337 -358 141 257 118 -221 -374 257 553 -324 -611 365 551 -315 -420 161 287 78 -206 -340 206 546 -257 -638 307 607 -291 -479 173 326 38 -209 -296 169 519 -199 -646 248 643 -261 -529 179 364 2 -219 -244 145 479 -147 -635 196 664 -223 -573 174 404 -26 -237 -198 130 436 -106 -613 142 675 -182 -605 164 444 -48 -262 -156 128 389 -75 -587 97 676 -142 -633 144 485 -62 -298 -120 139 351 -64 -560 65 674 -112 -659 131 529 -71 -339 -85 165 310 -64 -527 52 668 -92 -680 124 569 -88 -384 -50 200 262 -81 -487 50 648 -84 -689 125 600 -106 -424 -11 236 213 -101 -440 57 619 -84 -687 133 621 -128 -457 29 270 160 -124 -392 67 584 -90 -674 140 630 -151 -486 70 299 112 -148 -340 80 549 -98 -659 153 638 -174 -507 107 326 63 -175 -293 99 512 -114 -641 170 642 -199 -527 145 353 18 -201 -245 127 473 -137 -621 196 641 -235 -543 189 384 -34 -233 -193 158 429 -170 -594 233 633 -281 -552 242 404 -97 -259 -134 190 377 -209 -554 278 611 -334 -545 306 411 -165 -278 -65 218 313 -242 -502 324 571 -388 -523 371 401 -236 -284 8 235 246 -273 -440 368 521 -443 -483 433 375 -305 -270 78 239 175 -292 -374 402 461 -492 -431 490 334 -368 -249 145 233 104 -308 -303 430 393 -536 -367 545 283 -428 -213 211 217 34 -314 -229 457 315 -574 -292 593 219 -484 -165 274 193 -35 -310 -149 477 226 -607 -205 635 137 -534 -102 332 149 -107 -295 -62 480 126 -626 -99 665 34 -571 -16 383 92 -173 -259 28 465 16 -624 22 671 -83 -584 86 411 14 -225 -203 108 428 -93 -595 149 646 -209 -570 200 414 -81 -259 -130 177 365 -192 -537 267 590 -333 -520 316 385 -178 -263 -47 221 287 -272 -457 373 504 -445 -441 419 324 -271 -239 37 243 199 -336 -356 462 394 -541 -331 507 239 -349 -193 116 242 107 -376 -240 524 260 -609 -197 571 126 -408 -120 188 218 11 -390 -113 561 110 -646 -44 604 -5 -446 -29 245 170 -82 -374 19 558 -53 -645 126 599 -155 -450 80 277 98 -164 -326 151 516 -217 -595 299 547 -307 -412 201 278 7 -221 -247 261 426 -368 -491 456 436 -449 -323 317 238 -94 -244 -140 345 297 -483 -334 578 273 -557 -188 408 155 -186 -228 -23 379 143 -549 -146 641 76 -607 -14 455 37 -249 -167 87 367 -22 -552 58 636 -138 -589 170 442 -99 -276 -82 172 309 -173 -493 251 561 -335 -504 342 371 -232 -254 16 223 215 -290 -378 413 418 -503 -351 481 248 -337 -189 114 235 99 -368 -223 523 226 -610 -149 564 77 -402 -86 191 206 -27 -391 -43 563 0 -634 81 570 -116 -411 41 236 140 -136 -357 148 525 -231 -571 310 493 -305 -353 176 241 45 -225 -268 308 405 -429 -417 502 332 -456 -227 291 192 -62 -264 -129 413 217 -562 -188 618 102 -540 -48 361 93 -159 -246 30 443 -11 -595 81 624 -159 -526 157 360 -37 -221 -171 177 385 -234 -510 343 509 -399 -404 347 280 -173 -226 -59 277 248 -408 -328 534 287 -569 -190 472 128 -272 -166 67 309 64 -489 -76 613 -2 -616 77 492 -68 -311 -58 167 266 -126 -461 190 559 -290 -524 331 396 -255 -267 65 217 161 -280 -329 411 373 -514 -306 515 201 -386 -149 175 208 22 -359 -121 528 102 -617 -14 574 -49 -420 15 235 138 -117 -347 112 513 -197 -562 289 485 -297 -341 177 229 32 -218 -245 314 367 -444 -361 517 262 -467 -165 296 152 -81 -257 -78 427 119 -572 -58 607 -37 -509 63 332 29 -175 -219 110 419 -165 -537 270 520 -331 -402 282 265 -107 -208 -114 264 288 -399 -339 519 274 -533 -168 415 116 -216 -176 26 336 60 -511 -30 606 -66 -567 130 422 -80 -252 -82 162 297 -187 -456 293 493 -391 -412 388 281 -256 -205 42 239 152 -374 -243 521 208 -588 -106 517 39 -345 -78 157 233 -52 -429 63 563 -159 -573 241 459 -225 -306 79 213 135 -236 -321 351 391 -472 -338 509 223 -407 -150 210 187 -15 -329 -87 502 63 -605 34 574 -106 -429 72 258 83 -162 -293 187 452 -296 -489 395 403 -394 -273 264 200 -54 -244 -134 383 211 -533 -166 593 61 -518 1 343 55 -167 -222 85 419 -126 -541 236 531 -313 -408 275 270 -112 -209 -104 272 264 -412 -300 533 225 -543 -116 420 76 -225 -159 63 335 -15 -510 80 580 -188 -516 231 368 -151 -235 -41 203 245 -292 -362 427 346 -509 -240 463 138 -296 -133 97 251 30 -432 -32 567 -62 -577 157 459 -155 -296 24 189 180 -204 -355 320 414 -441 -342 469 218 -360 -146 163 192 17 -343 -91 510 39 -585 71 526 -132 -368 71 218 105 -163 -305 234 425 -363 -409 445 296 -401 -181 236 163 -37 -267 -94 437 99 -563 0 566 -97 -440 99 272 29 -164 -228 179 396 -293 -438 410 355 -429 -224 311 153 -111 -207 -59 363 115 -521 -47 578 -65 -496 117 331 -37 -190 -146 160 336 -248 -429 379 386 -442 -261 372 156 -195 -169 4 297 94 -468 -61 568 -53 -534 135 389 -99 -229 -57 161 261 -223 -390 357 387 -455 -276 429 158 -275 -132 80 235 49 -412 -44 544 -58 -549 162 430 -164 -269 30 175 169 -215 -326 346 355 -467 -266 478 143 -356 -93 162 176 -18 -350 -3 504 -90 -544 204 451 -234 -295 123 193 71 -214 -242 346 298 -480 -222 520 99 -423 -40 241 110 -89 -278 54 450 -142 -517 266 445 -312 -296 223 192 -34 -204 -146 337 214 -487 -152 551 29 -472 41 301 23 -153 -196 118 377 -206 -457 338 399 -399 -263 320 160 -138 -180 -39 317 111 -482 -50 559 -73 -496 140 335 -82 -197 -95 170 279 -267 -368 410 315 -478 -184 408 93 -234 -123 64 272 -1 -448 70 531 -196 -474 265 326 -198 -200 22 193 163 -311 -240 465 187 -534 -61 467 -20 -299 -29 148 196 -107 -373 194 455 -330 -397 394 255 -319 -155 137 174 34 -318 -95 478 27 -549 102 478 -167 -318 96 190 84 -182 -259 297 325 -442 -257 494 124 -410 -47 233 105 -83 -271 54 437 -150 -494 281 411 -327 -262 229 169 -43 -208 -117 352 153 -502 -63 540 -65 -440 108 273 -12 -159 -172 179 330 -308 -360 437 260 -458 -127 341 76 -157 -165 31 338 -42 -478 158 494 -276 -379 283 230 -152 -168 -40 245 165 -404 -154 524 35 -513 79 377 -78 -215 -58 144 245 -211 -361 355 335 -455 -209 423 92 -267 -94 93 225 -21 -401 86 495 -221 -450 305 303 -250 -182 80 182 93 -308 -158 470 84 -535 49 460 -117 -296 50 169 125 -172 -286 297 334 -437 -244 473 106 -374 -46 194 127 -67 -298 76 442 -199 -460 324 346 -334 -202 208 147 -22 -234 -93 401 69 -522 57 505 -167 -365 154 216 -9 -170 -172 264 271 -419 -222 508 85 -455 13 294 23 -144 -181 113 351 -216 -414 357 336 -416 -192 327 105 -149 -164 9 321 -1 -474 114 498 -242 -389 267 237 -151 -167 -34 239 157 -400 -138 520 10 -503 106 363 -97 -208 -46 161 224 -249 -315 404 262 -489 -121 428 25 -263 -64 118 221 -94 -385 203 435 -343 -344 390 196 -290 -122 111 189 19 -355 -7 490 -119 -494 243 370 -245 -220 111 171 71 -268 -166 429 117 -526 21 480 -117 -326 79 187 80 -171 -249 294 300 -441 -213 492 70 -398 -4 226 82 -111 -257 135 394 -270 -398 396 273 -395 -136 258 109 -86 -223 5 393 -74 -489 217 437 -303 -285 250 170 -84 -186 -73 326 106 -480 2 518 -140 -414 183 251 -80 -168 -98 231 220 -385 -200 504 65 -482 54 335 -45 -182 -96 144 269 -247 -336 402 260 -466 -110 386 29 -215 -92 92 257 -107 -400 240 405 -369 -282 379 140 -244 -105 72 217 4 -386 70 476 -216 -419 304 266 -248 -153 79 176 66 -324 -83 471 -35 -496 172 379 -204 -223 89 156 88 -241 -187 401 134 -501 11 456 -115 -300 79 167 77 -164 -233 293 265 -442 -155 477 11 -365 37 199 62 -115 -234 180 341 -333 -300 439 155 -398 -37 244 59 -98 -209 81 364 -203 -400 347 292 -388 -141 279 83 -108 -173 15 342 -74 -449 221 406 -326 -257 288 135 -129 -150 -18 292 38 -443 83 474 -225 -362 260 207 -148 -148 -23 235 112 -399 -53 498 -97 -447 197 288 -150 -168 -10 185 154 -330 -165 474 39 -491 101 366 -125 -210 2 157 164 -252 -243 412 170 -492 -17 423 -72 -260 11 145 153 -178 -287 324 276 -456 -139 449 6 -308 0 157 134 -119 -297 231 349 -382 -254 441 99 -346 -30 178 114 -84 -280 140 386 -290 -345 402 197 -362 -76 208 100 -66 -246 61 395 -192 -410 334 290 -357 -140 233 98 -70 -208 6 371 -95 -447 252 367 -330 -208 254 114 -89 -172 -23 334 -12 -454 161 425 -284 -276 263 141 -114 -147 -33 282 52 -431 71 459 -220 -343 256 183 -141 -134 -23 236 92 -397 -8 475 -150 -398 235 235 -163 -137 0 191 113 -353 -73 467 -77 -439 201 291 -178 -157 29 163 113 -306 -123 452 -7 -469 153 344 -180 -189 60 148 101 -258 -155 420 61 -485 99 394 -169 -232 86 148 81 -220 -176 380 117 -483 38 431 -147 -274 103 156 54 -187 -182 338 164 -471 -20 459 -114 -317 113 175 27 -165 -176 296 198 -444 -76 476 -76 -357 115 199 -1 -147 -162 254 219 -414 -124 478 -36 -388 112 224 -26 -142 -136 214 227 -376 -162 474 3 -413 104 251 -52 -143 -106 184 223 -338 -189 459 37 -434 91 284 -74 -150 -69 160 208 -303 -203 442 65 -448 80 311 -95 -164 -34 142 182 -268 -210 422 86 -457 71 340 -113 -184 5 135 153 -242 -206 402 101 -465 62 368 -130 -207 41 134 119 -220 -193 383 112 -468 52 392 -143 -234 77 138 83 -204 -180 365 117 -467 46 415 -156 -258 110 145 47 -192 -161 347 118 -465 39 432 -163 -279 136 156 12 -177 -138 327 114 -459 36 442 -173 -298 167 160 -26 -166 -111 308 106 -446 38 450 -182 -309 194 164 -61 -152 -82 285 91 -433 45 447 -197 -314 223 161 -98 -136 -48 262 70 -411 59 437 -215 -313 255 155 -137 -118 -13 233 43 -388 79 426 -240 -307 288 147 -179 -99 26 205 14 -364 103 409 -264 -296 324 135 -218 -78 67 181 -16 -337 128 387 -295 -277 356 113 -258 -53 103 152 -50 -307 157 363 -320 -255 388 90 -289 -27 132 120 -79 -277 183 334 -348 -228 413 62 -318 7 160 84 -101 -240 204 297 -369 -190 434 25 -337 45 176 49 -119 -203 223 254 -386 -146 445 -23 -345 88 187 8 -129 -160 233 206 -394 -91 449 -76 -344 137 184 -43 -129 -109 238 150 -397 -31 443 -136 -332 193 172 -91 -125 -56 238 90 -390 33 427 -200 -306 250 148 -139 -110 -5 227 29 -376 103 403 -267 -274 304 116 -185 -86 45 209 -32 -352 169 365 -327 -226 349 73 -222 -53 83 181 -84 -317 228 314 -376 -168 380 17 -245 -12 115 148 -127 -274 279 251 -415 -93 400 -48 -256 38 130 104 -158 -217 313 176 -438 -10 402 -120 -245 91 132 54 -179 -153 334 89 -440 83 381 -197 -218 147 115 2 -179 -81 339 -4 -421 178 338 -272 -171 201 86 -51 -171 -9 324 -96 -381 269 273 -340 -103 243 42 -95 -143 58 292 -183 -321 348 191 -388 -26 271 -12 -126 -105 115 241 -253 -241 405 91 -411 65 275 -72 -141 -58 155 178 -305 -145 436 -21 -406 159 251 -134 -132 -9 175 105 -331 -38 431 -135 -363 249 198 -190 -101 43 171 28 -325 70 393 -244 -289 323 119 -235 -48 86 145 -47 -294 171 317 -336 -183 376 18 -255 16 113 102 -112 -232 258 218 -403 -57 395 -94 -250 90 124 48 -157 -152 316 93 -428 80 376 -202 -212 155 113 -10 -181 -62 339 -38 -412 214 314 -296 -143 208 77 -62 -179 30 322 -159 -346 324 208 -358 -46 235 21 -100 -147 108 270 -261 -240 401 72 -378 67 228 -48 -116 -93 166 180 -330 -101 424 -80 -350 185 185 -117 -106 -26 199 71 -352 53 394 -227 -271 281 107 -171 -75 35 196 -45 -325 200 307 -347 -146 340 4 -199 -24 92 162 -147 -253 314 176 -418 4 350 -106 -192 39 122 105 -222 -144 380 14 -421 160 297 -209 -141 96 121 29 -252 -14 382 -150 -354 295 189 -279 -57 136 91 -43 -236 117 313 -291 -220 384 37 -300 46 147 37 -101 -175 221 189 -379 -43 400 -127 -265 151 126 -28 -136 -82 281 32 -395 144 341 -271 -172 228 69 -84 -135 22 285 -133 -333 306 211 -367 -37 258 -9 -120 -103 116 225 -267 -200 403 31 -384 113 230 -95 -120 -45 177 121 -335 -23 414 -159 -311 244 143 -157 -87 21 194 -10 -330 158 324 -318 -167 324 16 -186 -25 78 160 -137 -244 307 156 -403 26 323 -124 -166 47 110 89 -226 -100 375 -50 -385 220 238 -236 -96 110 108 -6 -252 71 347 -248 -267 355 86 -285 6 138 75 -94 -211 220 226 -377 -73 393 -93 -254 113 124 16 -153 -110 305 39 -401 147 323 -255 -148 188 69 -45 -162 21 299 -161 -306 325 149 -341 8 206 -11 -92 -121 143 205 -311 -118 404 -71 -322 166 158 -89 -107 -44 222 47 -362 111 356 -273 -196 275 58 -139 -82 48 223 -131 -297 305 189 -387 -4 290 -66 -141 -30 121 153 -261 -129 396 -47 -366 192 204 -170 -92 33 152 28 -301 85 349 -266 -217 324 44 -213 -8 85 127 -107 -231 271 171 -390 15 336 -135 -176 79 101 53 -203 -77 353 -73 -366 246 217 -265 -69 137 80 -41 -223 111 300 -291 -198 380 12 -291 65 140 30 -120 -150 260 123 -393 51 361 -197 -197 170 86 -35 -152 -18 300 -105 -333 283 190 -326 -20 204 -1 -85 -122 124 214 -292 -128 392 -64 -312 163 150 -86 -99 -39 216 29 -351 136 328 -291 -155 275 28 -135 -73 64 212 -169 -249 341 110 -386 67 260 -102 -121 -13 144 109 -296 -29 389 -159 -298 261 123 -182 -57 49 162 -53 -282 210 247 -353 -67 324 -72 -173 29 94 103 -192 -131 348 -18 -369 195 225 -224 -78 101 93 -9 -238 96 306 -279 -196 360 9 -260 51 120 54 -126 -162 277 101 -394 85 333 -208 -161 148 85 -15 -183 8 315 -163 -298 321 127 -307 19 165 12 -83 -147 178 179 -340 -34 373 -149 -236 181 91 -61 -113 -27 257 -65 -325 250 213 -332 -30 235 -25 -99 -86 117 186 -277 -115 391 -75 -320 188 152 -119 -92 -7 204 -2 -331 170 295 -319 -118 289 -10 -144 -41 85 173 -201 -181 357 18 -363 151 210 -155 -89 27 137 31 -283 88 320 -271 -179 318 7 -196 10 82 111 -140 -184 307 72 -382 123 274 -195 -114 96 98 13 -231 47 327 -231 -237 339 50 -261 29 119 61 -111 -175 260 121 -381 67 324 -196 -154 139 76 -11 -176 9 301 -173 -268 326 86 -297 48 149 -4 -86 -127 199 129 -351 40 347 -207 -185 201 62 -72 -116 20 255 -146 -271 322 113 -344 55 206 -55 -101 -71 170 119 -331 16 366 -202 -226 240 70 -121 -78 32 211 -117 -267 298 134 -357 54 238 -98 -100 -16 129 92 -281 9 350 -203 -233 278 54 -176 -23 62 143 -114 -225 286 119 -376 76 274 -156 -120 59 109 43 -250 26 339 -215 -242 315 54 -230 12 96 91 -112 -188 272 109 -376 87 291 -192 -122 110 78 5 -200 38 299 -220 -217 335 24 -262 68 114 19 -105 -123 250 62 -361 130 287 -251 -109 182 41 -57 -145 75 253 -246 -184 366 -13 -299 121 140 -44 -107 -69 236 21 -347 166 269 -290 -85 225 -1 -88 -92 90 197 -245 -130 364 -67 -293 183 123 -111 -72 -3 188 -33 -296 216 214 -336 -23 266 -70 -120 -15 109 121 -258 -52 363 -142 -281 255 102 -180 -44 55 150 -87 -247 258 158 -364 39 276 -133 -122 47 102 56 -238 14 326 -206 -223 303 35 -214 26 84 78 -115 -161 277 60 -360 144 253 -222 -85 121 68 -23 -199 99 265 -281 -140 356 -50 -240 101 106 11 -136 -83 289 -35 -340 227 200 -278 -28 160 18 -63 -142 145 183 -312 -34 347 -152 -202 179 66 -59 -104 2 240 -132 -254 309 90 -323 79 180 -66 -89 -56 179 68 -325 97 312 -266 -140 250 9 -115 -63 76 184 -214 -159 354 -33 -315 178 145 -133 -66 10 162 -27 -276 202 211 -330 -13 266 -94 -116 14 97 86 -236 -15 333 -182 -237 285 54 -197 2 79 109 -122 -182 292 67 -363 132 240 -195 -87 88 93 -6 -227 111 265 -291 -113 330 -69 -190 81 83 36 -151 -66 296 -88 -297 264 122 -262 21 125 23 -73 -141 204 118 -347 73 303 -218 -128 171 44 -49 -141 65 247 -236 -165 354 -34 -272 132 116 -45 -103 -48 238 -37 -310 230 185 -304 4 193 -38 -78 -73 138 122 -295 24 327 -213 -170 237 21 -111 -53 56 178 -182 -168 339 -16 -317 171 154 -140 -68 16 164 -30 -277 207 207 -335 -8 262 -93 -113 9 105 80 -247 7 323 -205 -198 282 14 -174 15 67 101 -141 -140 302 -11 -327 201 170 -216 -36 88 81 -49 -205 192 181 -343 13 307 -154 -141 105 76 8 -188 30 288 -217 -195 325 -6 -234 82 94 16 -113 -87 264 -31 -311 229 164 -271 6 148 0 -67 -118 172 122 -326 56 309 -220 -134 192 27 -69 -110 70 216 -234 -138 352 -63 -267 162 104 -75 -85 -13 216 -77 -271 263 124 -316 65 184 -81 -73 -34 146 53 -287 111 268 -278 -83 255 -47 -114 -18 90 121 -232 -52 340 -149 -245 254 60 -165 -25 58 138 -128 -187 299 39 -337 155 184 -173 -54 51 107 -22 -228 174 193 -324 5 280 -138 -115 77 72 26 -198 43 278 -235 -160 318 -37 -207 77 85 32 -147 -72 293 -85 -294 263 116 -256 23 116 30 -83 -136 222 76 -332 127 245 -236 -62 151 14 -45 -130 116 176 -290 -25 325 -168 -172 183 43 -63 -102 39 221 -197 -173 337 -28 -276 150 115 -77 -83 -18 210 -63 -273 257 131 -312 60 182 -79 -74 -35 148 46 -282 128 248 -285 -52 242 -63 -101 -11 97 101 -244 -2 318 -201 -189 268 12 -152 -6 70 123 -172 -126 322 -57 -296 219 115 -180 -20 55 110 -79 -193 250 83 -331 121 208 -187 -52 78 73 -19 -197 154 188 -316 2 292 -153 -128 108 65 -1 -178 56 261 -244 -141 326 -61 -205 103 81 9 -136 -36 269 -127 -246 287 53 -253 77 104 -11 -85 -77 224 -11 -296 216 162 -279 21 160 -30 -72 -82 172 75 -311 108 266 -259 -79 206 -11 -79 -77 108 149 -270 -23 323 -179 -171 216 20 -94 -54 51 167 -189 -120 321 -83 -254 208 75 -133 -31 35 151 -117 -189 292 29 -317 157 160 -153 -51 36 131 -45 -234 220 147 -330 63 226 -144 -76 45 94 13 -225 123 219 -293 -30 274 -120 -118 73 65 25 -189 46 264 -240 -131 310 -63 -184 86 76 27 -156 -26 283 -151 -227 293 26 -228 69 86 17 -107 -80 253 -55 -279 246 107 -255 50 117 -12 -75 -89 209 20 -303 184 192 -275 -3 166 -22 -73 -90 167 90 -309 94 266 -248 -78 197 -12 -70 -79 106 139 -266 2 302 -201 -140 215 -2 -89 -45 65 146 -217 -68 321 -142 -211 229 35 -128 -31 53 145 -168 -137 320 -59 -278 207 96 -150 -28 42 132 -103 -179 276 26 -304 166 142 -170 -24 50 96 -58 -190 228 89 -321 122 202 -191 -48 81 72 -37 -192 180 153 -323 51 258 -176 -90 98 60 -12 -181 115 201 -287 -22 287 -149 -120 121 40 -12 -144 63 215 -251 -78 311 -121 -171 147 51 -35 -121 34 228 -210 -145 324 -66 -222 143 72 -46 -97 1 221 -147 -193 303 -12 -250 140 86 -70 -65 -12 189 -99 -214 280 36 -283 134 125 -103 -59 -2 171 -63 -239 254 96 -309 98 167 -111 -61 0 143 -19 -244 203 146 -304 63 194 -125 -58 22 104 2 -227 162 177 -306 34 234 -140 -79 51 89 8 -217 128 213 -297 -17 269 -126 -108 65 74 21 -196 80 235 -264 -60 280 -115 -123 91 53 10 -160 50 230 -244 -90 302 -108 -163 120 57 -10 -141 33 238 -220 -133 312 -78 -193 127 62 -21 -116 5 231 -177 -161 305 -52 -210 141 59 -45 -82 3 206 -153 -171 305 -34 -244 157 81 -76 -72 8 195 -132 -193 296 0 -268 148 99 -92 -56 2 173 -97 -200 275 22 -277 151 109 -122 -34 17 140 -83 -194 264 36 -297 155 138 -150 -36 37 123 -72 -195 250 64 -308 141 158 -161 -31 44 99 -52 -185 221 75 -304 138 167 -183 -20 70 64 -51 -163 211 76 -312 137 190 -206 -28 94 50 -55 -156 200 92 -313 122 204 -211 -28 106 28 -44 -135 173 89 -298 120 205 -230 -21 135 -3 -54 -105 164 79 -297 124 221 -249 -27 160 -15 -62 -90 153 84 -289 109 225 -248 -26 170 -37 -58 -62 129 72 -267 116 215 -263 -15 193 -65 -68 -30 125 52 -262 121 223 -277 -17 212 -76 -77 -13 113 49 -247 116 215 -275 -8 217 -100 -72 16 91 28 -220 125 196 -287 9 232 -129 -78 49 83 5 -212 135 189 -297 16 244 -144 -79 64 69 3 -192 131 173 -289 33 236 -166 -63 91 41 -19 -158 140 144 -295 59 240 -198 -62 120 32 -40 -143 150 129 -300 72 238 -209 -53 132 11 -41 -117 141 102 -283 99 217 -232 -24 152 -22 -55 -80 147 68 -282 131 208 -260 -7 171 -42 -64 -59 149 46 -270 145 189 -266 16 171 -69 -56 -32 132 19 -245 172 154 -284 56 174 -108 -55 3 125 -17 -230 202 129 -302 81 176 -127 -50 21 114 -32 -208 210 94 -291 117 154 -155 -22 42 85 -56 -168 224 45 -292 163 137 -188 -5 69 66 -81 -142 242 8 -286 193 118 -199 18 72 46 -82 -110 235 -31 -255 228 69 -214 61 75 7 -90 -63 231 -87 -230 265 30 -228 91 82 -14 -95 -33 224 -119 -197 278 -11 -216 124 61 -40 -79 -2 197 -153 -140 292 -76 -199 169 42 -72 -62 39 168 -191 -92 302 -124 -183 194 20 -82 -50 56 143 -207 -40 285 -170 -133 214 -25 -87 -14 67 92 -214 26 258 -228 -82 238 -69 -97 15 83 54 -220 79 230 -259 -33 234 -105 -79 35 74 21 -197 124 171 -280 40 212 -157 -50 70 61 -25 -169 176 106 -301 108 191 -190 -24 84 48 -53 -145 201 51 -286 162 139 -210 24 85 15 -65 -92 211 -29 -251 227 73 -233 75 90 -19 -85 -45 220 -98 -215 267 12 -224 113 70 -36 -79 -9 197 -145 -145 281 -72 -191 164 33 -66 -57 40 157 -198 -66 291 -151 -154 201 0 -79 -46 73 122 -226 5 264 -206 -87 206 -52 -71 -12 83 63 -223 92 208 -262 0 208 -110 -65 23 97 3 -212 166 144 -291 74 180 -142 -41 36 87 -39 -176 208 57 -277 154 119 -177 10 59 59 -83 -112 242 -46 -248 230 56 -193 47 69 38 -116 -57 248 -128 -185 264 -25 -169 91 47 5 -114 12 209 -199 -90 278 -120 -135 139 25 -32 -111 82 162 -256 6 260 -189 -77 148 -4 -43 -90 121 93 -261 107 193 -241 10 145 -53 -48 -42 149 -3 -240 204 105 -270 88 129 -86 -52 -8 158 -76 -190 256 4 -243 157 66 -104 -22 23 126 -137 -97 274 -116 -182 222 -5 -117 8 61 84 -187 0 260 -208 -101 239 -70 -94 31 65 38 -188 91 184 -262 19 212 -146 -49 64 54 -26 -161 179 85 -287 134 160 -193 -2 77 47 -69 -117 222 -18 -247 216 59 -194 67 59 9 -93 -36 218 -138 -158 276 -59 -176 125 44 -25 -105 40 188 -223 -51 273 -152 -107 147 1 -37 -89 97 109 -248 80 204 -232 -1 153 -51 -53 -45 146 5 -244 199 107 -264 89 120 -79 -48 -10 154 -84 -174 258 -24 -223 173 42 -103 -16 37 116 -163 -55 271 -159 -143 226 -33 -103 9 71 67 -202 57 222 -243 -24 212 -111 -57 35 71 -2 -180 164 102 -277 118 150 -173 -6 64 60 -76 -121 235 -31 -245 217 52 -177 47 54 40 -113 -37 232 -155 -133 261 -79 -134 106 32 -8 -122 74 168 -252 10 245 -181 -62 126 8 -41 -108 147 67 -264 144 145 -227 43 102 -35 -52 -45 177 -68 -197 253 0 -224 141 62 -64 -64 25 168 -175 -86 277 -133 -138 181 -13 -62 -40 72 92 -221 69 206 -242 -3 180 -90 -53 -1 114 -13 -210 199 85 -271 121 117 -124 -18 22 109 -98 -123 253 -76 -195 218 -1 -128 33 48 59 -163 15 235 -220 -67 243 -105 -87 57 60 5 -171 130 130 -270 89 166 -176 -2 67 33 -59 -104 210 -33 -231 228 38 -194 75 61 7 -109 -10 218 -173 -113 264 -100 -123 118 16 -18 -103 87 127 -248 67 203 -218 -9 133 -30 -53 -64 167 -9 -238 211 71 -235 101 81 -55 -51 -7 165 -133 -116 266 -106 -155 184 -7 -71 -33 69 95 -221 53 222 -236 -23 182 -77 -54 -12 112 -3 -205 189 74 -254 131 96 -125 -5 29 98 -114 -93 259 -115 -175 230 -21 -119 28 56 55 -179 48 209 -235 -11 207 -129 -46 55 48 -19 -146 179 49 -261 167 103 -187 33 64 35 -99 -61 234 -125 -165 251 -49 -141 92 34 2 -118 62 159 -238 27 219 -189 -31 120 -5 -47 -87 169 14 -247 196 82 -222 81 76 -31 -64 -17 179 -140 -115 263 -108 -137 164 -5 -54 -54 79 98 -233 76 202 -237 2 154 -65 -47 -27 133 -27 -199 219 27 -229 153 54
0.000000 0.049907 0.099628 0.149166 0.198522 0.247699 0.296699 0.345523 0.394174 0.442652 0.490961 0.539101 0.587075 0.634885 0.682531 0.730015 0.777340 0.824507 0.871517 0.918372 0.965074 1.011623 1.058022 1.104272 1.150374 1.196330 1.242141 1.287808 1.333333 1.378718 1.423962 1.469069 1.514038 1.558872 1.603571 1.648137 1.692570 1.736873 1.781045 1.825089 1.869006 1.912795 1.956460 2.000000 2.043417 2.086711 2.129885 2.172938 2.215872 2.258687 2.301386 2.343968 2.386435 2.428787 2.471026 2.513152 2.555167 2.597071 2.638865 2.680550 2.722126 2.763595 2.804958 2.846215 2.887367 2.928415 2.969359 3.010201 3.050941 3.091580 3.132119 3.172558 3.212898 3.253140 3.293285 3.333333 3.373285 3.413142 3.452904 3.492573 3.532148 3.571630 3.611020 3.650319 3.689527 3.728645 3.767674 3.806614 3.845465 3.884229 3.922905 3.961496 4.000000 4.038419 4.076753 4.115003 4.153169 4.191253 4.229253 4.267172 4.305009 4.342765 4.380440 4.418036 4.455552 4.492989 4.530348 4.567629 4.604832 4.641958 4.679008 4.715982 4.752880 4.789703 4.826451 4.863125 4.899726 4.936253 4.972707 5.009089 5.045398 5.081636 5.117803 5.153899 5.189925 5.225881 5.261768 5.297585 5.333333 5.369014 5.404626 5.440170 5.475648 5.511059 5.546403 5.581681 5.616894 5.652041 5.687123 5.722141 5.757095 5.791984 5.826810 5.861573 5.896273 5.930911 5.965486 6.000000 6.034452 6.068843 6.103173 6.137442 6.171652 6.205801 6.239891 6.273922 6.307893 6.341806 6.375661 6.409457 6.443196 6.476877 6.510501 6.544069 6.577579 6.611034 6.644432 6.677775 6.711062 6.744294 6.777471 6.810593 6.843661 6.876675 6.909635 6.942542 6.975395 7.008195 7.040942 7.073637 7.106280 7.138870 7.171409 7.203896 7.236331 7.268716 7.301050 7.333333 7.365566 7.397749 7.429882 7.461965 7.493999 7.525984 7.557919 7.589806 7.621645 7.653435 7.685177 7.716871 7.748518 7.780117 7.811669 7.843174 7.874632 7.906043 7.937408 7.968727 8.000000 8.031227 8.062409 8.093545 8.124636 8.155682 8.186683 8.217640 8.248552 8.279420 8.310244 8.341024 8.371761 8.402454 8.433104 8.463710 8.494274 8.524795 8.555274 8.585710 8.616104 8.646455 8.676765 8.707034 8.737260 8.767446 8.797590 8.827694 8.857756 8.887778 8.917759 8.947700 8.977601 9.007461 9.037282 9.067063 9.096805 9.126507 9.156170 9.185794 9.215379 9.244926 9.274433 9.303902 9.333333 9.362726 9.392081 9.421398 9.450677 9.479918 9.509122 9.538289 9.567419 9.596511 9.625567 9.654586 9.683569 9.712515 9.741424 9.770298 9.799135 9.827937 9.856703 9.885433 9.914128 9.942787 9.971411 10.000000 10.028554 10.057073 10.085557 10.114007 10.142422 10.170803 10.199150 10.227463 10.255741 10.283986 10.312197 10.340375 10.368518 10.396629 10.424706 10.452750 10.480761 10.508740 10.536685 10.564598 10.592478 10.620326 10.648141 10.675924 10.703675 10.731394 10.759081 10.786737 10.814360 10.841952 10.869513 10.897042 10.924541 10.952007 10.979443 11.006848 11.034223 11.061566 11.088879 11.116161 11.143413 11.170635 11.197826 11.224987 11.252119 11.279220 11.306291 11.333333 11.360346 11.387328 11.414282 11.441206 11.468100 11.494966 11.521803 11.548610 11.575389 11.602139 11.628860 11.655553 11.682217 11.708853 11.735461 11.762040 11.788592 11.815115 11.841610 11.868078 11.894517 11.920929 11.947314 11.973671 12.000000 12.026302 12.052577 12.078825 12.105045 12.131239 12.157406 12.183546 12.209659 12.235745 12.261805 12.287838 12.313845 12.339826 12.365780 12.391709 12.417611 12.443487 12.469337 12.495161 12.520959 12.546732 12.572479 12.598200 12.623896 12.649567 12.675212 12.700832 12.726427 12.751997 12.777541 12.803061 12.828556 12.854026 12.879471 12.904892 12.930287 12.955659 12.981006 13.006328 13.031627 13.056901 13.082150 13.107376 13.132578 13.157755 13.182909 13.208039 13.233145 13.258228 13.283286 13.308322 13.333333 13.358322 13.383287 13.408228 13.433147 13.458042 13.482914 13.507763 13.532589 13.557392 13.582172 13.606930 13.631665 13.656377 13.681066 13.705733 13.730378 13.755000 13.779599 13.804177 13.828732 13.853265 13.877776 13.902264 13.926731 13.951176 13.975599 14.000000 14.024379 14.048737 14.073073 14.097387 14.121680 14.145952 14.170202 14.194430 14.218638 14.242824 14.266989 14.291132 14.315255 14.339357 14.363437 14.387497 14.411536 14.435554 14.459551 14.483528 14.507484 14.531419 14.555334 14.579229 14.603102 14.626956 14.650789 14.674602 14.698395 14.722167 14.745920 14.769652 14.793364 14.817056 14.840729 14.864381 14.888014 14.911627 14.935220 14.958794 14.982347 15.005882 15.029397 15.052892 15.076368 15.099824 15.123261 15.146679 15.170078 15.193457 15.216817 15.240159 15.263481 15.286784 15.310068 15.333333 15.356580 15.379807 15.403016 15.426206 15.449378 15.472530 15.495664 15.518780 15.541877 15.564956 15.588016 15.611058 15.634081 15.657087 15.680074 15.703042 15.725993 15.748925 15.771840 15.794736 15.817615 15.840475 15.863318 15.886143 15.908950 15.931739 15.954510 15.977264 16.000000 16.022718 16.045419 16.068103 16.090769 16.113417 16.136048 16.158662 16.181258 16.203837 16.226399 16.248944 16.271471 16.293981 16.316475 16.338951 16.361410 16.383852 16.406277 16.428686 16.451077 16.473452 16.495810 16.518151 16.540475 16.562783 16.585074 16.607349 16.629607 16.651848 16.674073 16.696282 16.718474 16.740650 16.762809 16.784952 16.807079 16.829189 16.851284 16.873362 16.895424 16.917470 16.939500 16.961514 16.983512 17.005494 17.027460 17.049410 17.071345 17.093263 17.115166 17.137053 17.158924 17.180780 17.202620 17.224444 17.246253 17.268046 17.289824 17.311586 17.333333 17.355065 17.376781 17.398482 17.420167 17.441837 17.463492 17.485132 17.506756 17.528365 17.549960 17.571539 17.593103 17.614652 17.636186 17.657705 17.679209 17.700698 17.722173 17.743632 17.765077 17.786507 17.807922 17.829322 17.850708 17.872079 17.893436 17.914778 17.936105 17.957418 17.978716 18.000000 18.021269 18.042524 18.063765 18.084991 18.106203 18.127401 18.148584 18.169753 18.190908 18.212048 18.233175 18.254287 18.275386 18.296470 18.317540 18.338596 18.359638 18.380666 18.401681 18.422681 18.443667 18.464640 18.485599 18.506544 18.527475 18.548393 18.569296 18.590186 18.611063 18.631926 18.652775 18.673610 18.694432 18.715241 18.736036 18.756817 18.777586 18.798340 18.819081 18.839809 18.860524 18.881225 18.901913 18.922588 18.943249 18.963897 18.984532 19.005154 19.025763 19.046359 19.066941 19.087510 19.108067 19.128610 19.149141 19.169658 19.190162 19.210654 19.231133 19.251598 19.272051 19.292491 19.312919 19.333333 19.353735 19.374124 19.394501 19.414864 19.435215 19.455554 19.475879 19.496193 19.516493 19.536781 19.557057 19.577320 19.597571 19.617809 19.638035 19.658248 19.678449 19.698638 19.718814 19.738978 19.759130 19.779269 19.799396 19.819511 19.839614 19.859705 19.879783 19.899850 19.919904 19.939946 19.959976 19.979994
