// Chevrons
title Chevrons for a belt
color . ivory  // the ground
color # #a3302a madder red

A         #..##..#
B         ##....##
C         .##..##.
D         ..####..
threading SSSSZZZZ

motif
..####..
.##..##.
##....##
#..##..#
