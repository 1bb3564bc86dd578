back: 120,405 180,320 315,238 500,205 680,245 820,325 905,360
belly: 126,432 195,505 335,575 510,597 690,555 820,480 905,450
mouth: 120,405 145,412 172,428 | 148,426 126,432
gill: 315,238 358,320 370,410 358,500 335,575
cheek: 300,330 322,375 324,435 306,485
wrist: 905,360 918,405 905,450
tail: 905,360 970,280 1050,215 1125,190 | 1098,300 1045,405 | 1092,510 1118,622 | 1040,595 965,530 905,450
top fin: 420,212 475,135 565,88 665,78 | 685,145 728,215 790,307
low fin: 450,595 490,665 572,712 | 584,650 612,581
rear fin: 712,544 770,600 842,616 | 824,550 820,480
sea bed: 30,730 170,700 340,735 540,765 760,735 930,700 1060,715 1170,745
eye: 225,350 235,352 243,357 248,365 250,375 248,385 243,393 235,398 225,400 215,398 207,393 202,385 200,375 202,365 207,357 215,352 225,350
pupil: 221,364 227,366 231,370 232,376 230,381 226,385 221,386 216,384 213,381 212,376 213,372 217,369 221,368 225,369 227,372 228,376 227,379 224,381 221,382 218,381 216,379 216,376 217,374 219,372 221,372 223,373 224,374 224,376 223,377 222,378 221,378
bubble: 82,300 90,302 95,308 97,315 95,322 90,328 82,330 74,328 69,322 67,315 69,308 74,302 82,300
bubble: 112,215 120,217 128,221 132,229 134,237 132,245 128,253 120,257 112,259 104,257 96,253 92,245 90,237 92,229 96,221 104,217 112,215
bubble: 76,110 87,112 97,119 104,129 106,140 104,151 97,161 87,168 76,170 65,168 55,161 48,151 46,140 48,129 55,119 65,112 76,110
apricot wash: 120,405 180,320 315,238 500,205 680,245 820,325 905,360 | 918,405 905,450 | 820,480 690,555 510,597 335,575 195,505 126,432 | 172,428
rose wash: 905,360 970,280 1050,215 1125,190 | 1098,300 1045,405 | 1092,510 1118,622 | 1040,595 965,530 905,450 | 918,405 905,360
rose wash: 420,212 475,135 565,88 665,78 | 685,145 728,215 790,307 | 680,245 540,208 420,212
rose wash: 450,595 490,665 572,712 | 584,650 612,581 | 530,596 450,595
rose wash: 712,544 770,600 842,616 | 824,550 820,480
paper wash: 219,345 237,352 244,370 237,388 219,395 201,388 194,370 201,352 219,345
sky wash: 82,300 93,304 97,315 93,326 82,330 71,326 67,315 71,304 82,300
sky wash: 112,215 128,221 134,237 128,253 112,259 96,253 90,237 96,221 112,215
sky wash: 76,110 97,119 106,140 97,161 76,170 55,161 46,140 55,119 76,110
