// The designs that the tests of the whole command refer to by name.

// Every simulated machine starts with this design, in a file named arrow.
pub const arrow = """
  color . ivory
  color # #8b1e2d madder red
  A ##.
  B #..
  C #.#
  D ###
  threading SSZ
  motif
  #..
  #.#
  ###
  ##.
  """

pub const one_card = """
  color . ivory
  color # #a3302a madder red
  A .
  B #
  C #
  D .
  threading S
  motif
  .
  #
  #
  .
  """

pub const steps = """
  color . ivory
  color # #a3302a madder red
  A #..
  B ##.
  C .##
  D ..#
  threading SSZ
  motif
  ..#
  .##
  ##?
  #..

  """

pub const checks_threading = """
  color . ivory
  color # #a3302a madder red
  A #.
  B .#
  C #.
  D .#
  threading SZ

  """

pub const checks = checks_threading + "motif\n..\n#?\n.#\n"

// Turning every card forward weaves these exactly.
pub const chevrons = """
  color . ivory
  color # #a3302a madder red
  A #..##..#
  B ##....##
  C .##..##.
  D ..####..
  threading SSSSZZZZ
  motif
  ..####..
  .##..##.
  ##....##
  #..##..#

  """

// The same threading and motif, with a comment on each kind of line.
pub const commented_chevrons = """
  // Chevrons
  color . ivory // the ground
  color # #a3302a madder red, lot 12//4\t// left over from a belt
  A #..##..# // top, nearest me
  B ##....## //
  C .##..##. // one // two
  D ..####..\t//no blank after it
  threading SSSS ZZZZ // mirrored
  motif // woven from the bottom up
  ..####.. // last
  .##..##.
    // half way
  ##....##
  #..##..# // first
  """

// The motif is shifted by a row, which arranging can make up for in all but the three kept cards.
pub const shifted_kept_chevrons = """
  color . ivory
  color # #a3302a madder red
  color o gold
  color = navy
  A #..##..#
  B ##....##
  C .##..##.
  D ..####..
  threading SSSSZZZZ
  keep 7-8 1 8 // already warped
  motif
  #..##..#
  ..####..
  .##..##.
  ##....##
  """

pub const four_colors = "color . ivory\ncolor # #a3302a madder red\ncolor o gold\ncolor = navy\n"

// The inner cards have the right threads for this motif, in the wrong order.
pub const rings = four_colors + """
  A =......=
  B =oooooo=
  C ========
  D =######=
  threading SSSSSSSZ
  motif
  =.o##o.=
  =o#==#o=
  =#=..=#=
  ==.oo.==
  ==.oo.==
  =#=..=#=
  =o#==#o=
  =.o##o.=
  """
