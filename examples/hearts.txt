// Double-faced hearts. Each inner card has two threads of each color, so it can change color
// every second row. The borders only turn, so they have to reverse to shed their twist.
color . #f3ead3 natural
color # #a3302a madder red
color = #2f5240 fir green

A         =# ............ #=
B         =# ############ #=
C         =# ############ #=
D         =# ............ #=
threading SZ SSSSSSZZZZZZ SZ

motif
=# ............ #=
=# ..##....##.. #=
=# ..##....##.. #=
=# .####..####. #=
=# .####..####. #=
=# .##########. #=
=# .##########. #=
=# ..########.. #=
=# ..########.. #=
=# ...######... #=
=# ...######... #=
=# ....####.... #=
=# ....####.... #=
=# .....##..... #=
=# .....##..... #=
=# ............ #=
