# Alder Falls, a made-up park. Positions are X,Y in meters east and north of the gate.
# Trails join where they have a position in common.

trail Creek Trail: 0,0 50,6 100,2 150,10 200,8 250,14 300,4 345,12 380,40
trail Ridge Trail: 50,6 68,26 110,27 150,33 205,32 218,48 212,80
trail Zigzag: 212,80 120,84 114,94 120,102 208,106 214,116 208,124 120,128 114,138 122,148 190,170
trail Meadow Loop: 190,170 245,182 310,165 355,130 385,85 380,40
trail Quarry Spur: 310,165 296,125 304,90 292,58

place Waterfall: 188,8
place Lookout: 190,170
place Old Quarry: 304,90
place Footbridge: 364,27
