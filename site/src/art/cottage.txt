ground: 50,715 160,704 260,700 600,700 940,700 1050,706 1150,698
left wall: 250,372 249,540 250,700
right wall: 950,372 951,540 950,700
roof: 195,370 600,374 1005,370 | 925,270 865,150 | 730,166 600,171 470,166 335,150 | 275,270 195,370
chimney: 735,165 735,85 | 805,85 | 805,158
chimney cap: 725,85 725,68 | 815,68 | 815,85 | 725,85
smoke: 775,55 805,30 870,42 930,80 1000,84 1060,52 1130,60
door: 735,700 735,560 | 743,528 767,503 800,494 833,503 857,528 865,560 | 865,700
latch: 845,605 851,611 845,617 839,611 845,605
window: 470,470 600,470 | 600,580 | 470,580 | 470,470
upright: 535,470 535,580
crossbar: 470,525 600,525
sill: 456,580 614,580 | 614,593 | 456,593 | 456,580
stem: 1065,705 1052,610 1068,510 1110,425
stem: 140,705 152,620 135,530 92,465
rose wash: 250,372 950,372 | 950,700 | 250,700
sky wash: 195,370 600,374 1005,370 | 925,270 865,150 | 730,166 600,171 470,166 335,150 | 275,270 195,370
sage wash: 735,700 735,560 | 743,528 767,503 800,494 833,503 857,528 865,560 | 865,700
apricot wash: 470,470 600,470 | 600,580 | 470,580
rose wash: 735,165 735,85 | 805,85 | 805,158
