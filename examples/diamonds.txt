// Diamonds that these cards can weave exactly, by eight turns forward and eight back.
color . #f3ead3 natural
color o #d9a032 weld yellow
color = #a3302a madder red
color # #22345c woad blue

A         #o.=#o.==.o#=.o#
B         #oo.=#o..o#=.oo#
C         #o#o.=#oo#=.o#o#
D         #o=#o.=##=.o#=o#
threading SZSSSSSSZZZZZZSZ

motif
#o.=#o.==.o#=.o#
#oo.=#o..o#=.oo#
#o#o.=#oo#=.o#o#
#o=#o.=##=.o#=o#
#o.=#o.==.o#=.o#
#oo.=#o..o#=.oo#
#o#o.=#oo#=.o#o#
#o=#o.=##=.o#=o#
#o=#o.=##=.o#=o#
#o#o.=#oo#=.o#o#
#oo.=#o..o#=.oo#
#o.=#o.==.o#=.o#
#o=#o.=##=.o#=o#
#o#o.=#oo#=.o#o#
#oo.=#o..o#=.oo#
#o.=#o.==.o#=.o#
