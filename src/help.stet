// What the game says about itself. It's the same in every puzzle.

pub const welcome = """
  WRAPPED AT EVERY BORDER
  Get the gift to its address with nothing left around it. Borders look only at
  the outermost layer. Type a country's name or initial to go there, or "help".
  """

pub const page = """
  Deliver the gift to its address with no layers left. A border that takes off
  or swaps a wrapper admits the parcel only if that wrapper is outermost.

    Bobbin, or b  cross into a neighboring country
    b c d         cross several borders in a row
    hint, h       the next crossing of a shortest delivery, if there is one
    hint, h N     the next N crossings, from 1 to 50, as a line to type
    undo, u [N]   take back the last crossing, or the last N
    restart       take them all back
    look          where the parcel is, and the ways on (an empty line does too)
    layers, l     every layer, however many there are
    map, m        every border
    list          the puzzles
    play N        start puzzle N
    next, n       start the next puzzle
    surprise [N]  start a made-up puzzle; the same N gives the same one
    load FILE     start the puzzle in that file
    export        print this puzzle as a puzzle file
    export FILE   write it to a new file, to pass on
    quit, q       leave the post office

  A puzzle file has lines like these, in any order:

    title: A Pie for the Miller
    story: The ford is deep.
    from: Market
    to: Mill
    layers: tin straw
    Ford -> Ford adds straw
    Ford -> Mill takes off straw
    Market -> Marsh swaps tin for wax
    Marsh -> Ford takes off wax
    Mill -> Market waves it through

  The story and the layers (outermost first) are optional, and a line that
  begins with # is ignored. There may be 10 countries and 4 wrappers, whose
  names have 1 to 20 letters. To go to a country, type its whole name, or a
  start of it that isn't a command and that no other name has. To start
  the program at a puzzle file, run it with --load FILE.
  """
