................##................
...............####...............
...............####...............
................##................
.............########.............
...........############...........
..........##############..........
###........############...........
.###......##############...####...
..###....################.######..
..###...####################..###.
...###..###################....###
...###.####################.....##
...########################.....##
....#######################.....##
....#######################....###
.....######################...###.
.......####################.####..
........######################....
........####################......
.........################.........
..........##############..........
............##########............
..........##############..........
