..................#####...........
..............####.....####.......
............##.............##.....
.........###................###...
........#......................#..
.......#........................#.
......#..........................@
.....#...........................#
....#............................#
...############.##################
.##............#..................
#.................................
