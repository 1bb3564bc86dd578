outer ring: 520,80 609,92 692,126 764,181 819,252 853,336 865,425 853,514 819,597 764,669 692,724 609,758 520,770 431,758 348,724 276,669 221,598 187,514 175,425 187,336 221,252 276,181 347,126 431,92 520,80
inner ring: 520,100 604,111 682,144 750,195 801,262 834,341 845,425 834,509 801,587 750,655 682,706 604,739 520,750 436,739 358,706 290,655 239,588 206,509 195,425 206,341 239,262 290,195 357,144 436,111 520,100
clamp: 492,81 492,42 | 548,42 | 548,81
screw: 548,54 575,54 | 575,42 | 590,42 | 590,78 | 575,78 | 575,66 | 548,66
heart: 520,325 560,262 630,238 700,270 724,350 690,450 610,545 520,625 | 430,545 350,450 316,350 340,270 410,238 480,262 520,325
needle: 965,400 1030,250 1078,152 1092,142 1092,160 1042,256 965,400
thread: 1083,160 1125,200 1135,300 1080,420 990,510 975,600 1040,670 1150,700
apricot wash: 520,80 609,92 692,126 764,181 819,252 853,336 865,425 853,514 819,597 764,669 692,724 609,758 520,770 431,758 348,724 276,669 221,598 187,514 175,425 187,336 221,252 276,181 347,126 431,92 520,80
sage wash: 514,95 598,106 676,139 744,190 795,258 828,336 839,420 828,504 795,582 744,650 676,701 598,734 514,745 430,734 352,701 284,650 233,583 200,504 189,420 200,336 233,258 284,190 351,139 430,106 514,95
rose wash: 520,325 560,262 630,238 700,270 724,350 690,450 610,545 520,625 | 430,545 350,450 316,350 340,270 410,238 480,262 520,325
