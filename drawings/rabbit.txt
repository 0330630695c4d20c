..........##.....##.....
..........###...###.....
..........####..###.....
...........###..###.....
...........####.###.....
............###.###.....
.............######.....
..............######....
..............########..
.............######.###.
.............###########
.............###########
........###############.
......###############...
.....##############.....
....###############.....
....###############.....
...################.....
.##################.....
##################......
##################......
.#############.###......
...###########..###.....
....###########.####....
