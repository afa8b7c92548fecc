# A made-up walk in Alder Falls. Each reading is SECONDS X,Y.

# In at the gate, and up the Ridge Trail.
0 0.2,2.3
10 13.9,3.1
20 33.6,-1.3
30 40.7,10.9
40 52.6,9.8
50 68.3,12.8
60 70.9,22.9
70 77.0,20.5
80 98.3,25.2

# The cliff pulls the readings south, toward the creek and its waterfall.
90 108.6,8.9
100 121.3,14.1
110 139.3,13.2
120 152.7,15.8
130 165.7,14.8
140 174.0,15.7
150 187.2,22.5
160 205.2,18.3

# The ridge turns north, away from the creek.
170 205.1,34.6
180 221.1,46.0
190 217.5,65.6
200 207.9,77.9

# Up the switchbacks, which are about as far apart as the readings stray.
210 197.9,77.1
220 184.7,82.3
230 181.7,69.1
240 157.6,89.1
250 148.8,75.7
260 145.4,87.4
270 111.8,94.1
280 115.7,101.8
290 111.2,100.7
300 125.3,103.2
310 137.8,108.3
320 155.7,104.1
330 181.7,102.8
340 195.5,105.2
350 201.0,107.6
360 218.7,108.0
370 202.7,123.2
380 198.0,107.4
390 176.5,130.3
400 175.9,130.5
410 154.6,115.6
420 149.9,118.8
430 139.9,125.5
440 115.3,113.8
450 127.6,133.3
460 132.9,148.7
470 146.2,162.0
480 155.7,165.0
490 166.5,166.9
500 193.0,165.5
510 188.3,157.3

# From the lookout, out into the meadow, where there's no trail, and back.
520 196.5,175.4
530 214.4,179.5
540 224.0,179.0
550 235.4,188.2
560 237.4,208.8
570 239.9,219.8
580 248.0,218.0
590 258.5,221.2
600 265.3,219.5
610 269.1,198.5
620 269.5,191.3
630 277.1,170.6
640 290.7,160.9
650 301.6,165.7

# Down the Quarry Spur to its end, and then a scramble down to the creek.
660 308.6,158.9
670 300.3,154.9
680 298.8,137.9
690 303.8,128.0
700 301.2,117.1
710 305.2,101.1
720 311.2,80.9
730 299.9,80.5
740 283.2,57.4
750 293.7,43.8
760 286.5,31.7
770 287.6,16.1

# Back along the creek, and this time really past the waterfall.
780 282.4,8.3
790 284.0,-11.1
800 261.9,6.5
810 236.6,14.9
820 237.5,18.1
830 209.1,0.9
840 207.2,15.2
850 183.8,11.9
860 177.1,12.0
870 166.1,4.9
880 134.3,-0.1
890 131.5,9.1
900 128.1,4.4
910 112.6,1.6
920 93.1,2.3
930 89.0,2.7
940 66.0,4.8
950 47.5,8.1
960 44.8,-10.0
970 36.2,-4.8
980 4.9,-2.0
990 17.2,6.0
