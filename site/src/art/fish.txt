back: 120,405 180,320 315,238 500,205 680,245 820,325 905,360
belly: 126,432 195,505 335,575 510,597 690,555 820,480 905,450
mouth: 120,405 145,412 172,428 | 148,426 126,432
gill: 315,238 358,320 370,410 358,500 335,575
cheek: 300,330 322,375 324,435 306,485
wrist: 905,360 918,405 905,450
tail: 905,360 970,280 1050,215 1125,190 | 1098,300 1045,405 | 1092,510 1118,622 | 1040,595 965,530 905,450
top fin: 420,212 475,135 565,88 665,78 | 685,145 728,215 790,307
low fin: 450,595 490,665 572,712 | 584,650 612,581
rear fin: 712,544 770,600 842,616 | 824,550 820,480
sea bed: 30,730 170,700 340,735 540,765 760,735 930,700 1060,715 1170,745
eye: 225,350 234.6,351.9 242.7,357.3 248.1,365.4 250,375 248.1,384.6 242.7,392.7 234.6,398.1 225,400 215.4,398.1 207.3,392.7 201.9,384.6 200,375 201.9,365.4 207.3,357.3 215.4,351.9 225,350 234.6,351.9 242.7,357.3
pupil: 221,365 228.8,368.2 232,376 228.8,383.8 221,387 213.2,383.8 210,376 213.2,368.2 221,365 228.6,368.4 231.4,376 228.2,383.2 221,385.9 214.2,382.8 211.7,376 214.6,369.6 221,367.2 227,370 229.2,376 226.6,381.6 221,383.7 215.7,381.3 213.8,376 216.1,371.1 221,369.4 225.5,371.5 227.1,376 225.1,380.1 221,381.5 217.3,379.7 216.1,376 217.7,372.7 221,371.6 223.9,373.1 224.8,376 223.5,378.5 221,379.3 218.9,378.1 218.2,376 219.2,374.2 221,373.8 222.4,374.6 222.7,376 222,377 221,377.1 220.4,376.6 220.4,376 220.8,375.8 221,376
bubble: 82,300 87.7,301.1 92.6,304.4 95.9,309.3 97,315 95.9,320.7 92.6,325.6 87.7,328.9 82,330 76.3,328.9 71.4,325.6 68.1,320.7 67,315 68.1,309.3 71.4,304.4 76.3,301.1 82,300 87.7,301.1 92.6,304.4
bubble: 112,215 120.4,216.7 127.6,221.4 132.3,228.6 134,237 132.3,245.4 127.6,252.6 120.4,257.3 112,259 103.6,257.3 96.4,252.6 91.7,245.4 90,237 91.7,228.6 96.4,221.4 103.6,216.7 112,215 120.4,216.7 127.6,221.4
bubble: 76,110 87.5,112.3 97.2,118.8 103.7,128.5 106,140 103.7,151.5 97.2,161.2 87.5,167.7 76,170 64.5,167.7 54.8,161.2 48.3,151.5 46,140 48.3,128.5 54.8,118.8 64.5,112.3 76,110 87.5,112.3 97.2,118.8
apricot wash: 120,405 180,320 315,238 500,205 680,245 820,325 905,360 | 918,405 905,450 | 820,480 690,555 510,597 335,575 195,505 126,432 | 172,428
rose wash: 905,360 970,280 1050,215 1125,190 | 1098,300 1045,405 | 1092,510 1118,622 | 1040,595 965,530 905,450 | 918,405 905,360
rose wash: 420,212 475,135 565,88 665,78 | 685,145 728,215 790,307 | 680,245 540,208 420,212
rose wash: 450,595 490,665 572,712 | 584,650 612,581 | 530,596 450,595
rose wash: 712,544 770,600 842,616 | 824,550 820,480
paper wash: 219,345 237,352 244,370 237,388 219,395 201,388 194,370 201,352 219,345
sky wash: 82,300 93,304 97,315 93,326 82,330 71,326 67,315 71,304 82,300
sky wash: 112,215 128,221 134,237 128,253 112,259 96,253 90,237 96,221 112,215
sky wash: 76,110 97,119 106,140 97,161 76,170 55,161 46,140 55,119 76,110
