// Endless diagonals need endless forward turns, so a long band has to give something up.
color . #f3ead3 natural
color o #d9a032 weld yellow
color = #2f6f73 teal
color # #2b2522 walnut

A         #.==o.==o.=#
B         #o.==o.==o.#
C         #=o.==o.==o#
D         #==o.==o.==#
threading SSSSSSSSSSSS

motif
#==o.==o.==#
#=o.==o.==o#
#o.==o.==o.#
#.==o.==o.=#
