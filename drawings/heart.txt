....####........####....
..#######......#######..
.#########....#########.
.##########..##########.
###########..###########
########################
########################
########################
########################
########################
########################
########################
########################
########################
########################
.######################.
.######################.
.######################.
..####################..
..####################..
...##################...
...##################...
....################....
....################....
.....##############.....
......############......
......############......
.......##########.......
........########........
........########........
.........######.........
..........####..........
..........####..........
...........##...........
