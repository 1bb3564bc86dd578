back: 120,405 180,320 315,238 500,205 680,245 820,325 905,360
belly: 126,432 195,505 335,575 510,597 690,555 820,480 905,450
mouth: 120,405 145,412 172,428 | 148,426 126,432
gill: 315,238 358,320 370,410 358,500 335,575
cheek: 300,330 322,375 324,435 306,485
eye: 225,350 243,357 250,375 243,393 225,400 207,393 200,375 207,357 225,350 236,353
pupil: 220,366 230,376 220,386 210,376 219,367 226,376 220,382 214,376 220,371 222,378 218,376
wrist: 905,360 918,405 905,450
tail: 905,360 970,280 1050,215 1125,190 | 1098,300 1045,405 | 1092,510 1118,622 | 1040,595 965,530 905,450
top fin: 420,212 475,135 565,88 665,78 | 685,145 728,215 790,307
low fin: 450,595 490,665 572,712 | 584,650 612,581
rear fin: 712,544 770,600 842,616 | 824,550 820,480
bubble: 82,300 93,305 97,316 92,327 81,331 70,326 66,315 71,304 82,300
bubble: 112,215 128,222 134,237 127,253 112,259 96,252 90,237 97,221 112,215
bubble: 76,110 97,119 106,140 97,161 76,170 55,161 46,140 55,119 76,110
sea bed: 30,730 170,700 340,735 540,765 760,735 930,700 1060,715 1170,745
