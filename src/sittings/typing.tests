// Sittings about how a line is read, and what the player is told when it can't be.
import server/scenarios
import ../samples { pie }
import ./pages { pie_page, scarf_page, zed, zed_page }
import ./sitting { Sitting }

test "a line that can't be read says why, and changes nothing" with scenarios {
  Sitting {}.play("""
    {scarf_page}

    > b
    The border into Bobbin adds oilcloth.
        oilcloth > GIFT (1 layer)
    From Bobbin, bound for Doily:
      Cruet  waves it through
      Doily  waves it through

    > map 2
    Type "map" on a line by itself.

    > QUIT now
    Type "quit" on a line by itself.

    > load
    Load what? Name a file, as in "load pie.txt".

    > play
    That takes one whole number from 1 up, as in "play 2".

    > undo 0
    That takes one whole number from 1 up, as in "undo 3".

    > undo 99999999999999999999
    That number is too large.

    > undo +1,000
    The parcel has made only 1 crossing.

    > undo 01,000
    That takes one whole number from 1 up, as in "undo 3".

    > undo +01
    Took back 1 crossing.
    The parcel is in Ambry:
        GIFT (bare)
    From Ambry, bound for Doily:
      Bobbin  adds oilcloth

    > exit
    The post office is closed. Goodbye!

    > look
    """)
}

test "a hint's length has to be one whole number from 1 to 50" with scenarios {
  Sitting {}.play("""
    {scarf_page}

    > hint 0
    That takes one whole number from 1 to 50, as in "hint 5".

    > hint 51
    That takes one whole number from 1 to 50, as in "hint 5".

    > h -1
    That takes one whole number from 1 to 50, as in "hint 5".

    > hint b
    That takes one whole number from 1 to 50, as in "hint 5".

    > hint 2 3
    That takes one whole number from 1 to 50, as in "hint 5".

    > hint 1.5
    That takes one whole number from 1 to 50, as in "hint 5".

    > hint 99999999999999999999
    That takes one whole number from 1 to 50, as in "hint 5".

    > b c d
    The border into Bobbin adds oilcloth.
        oilcloth > GIFT (1 layer)
    The border into Cruet waves it through.
        oilcloth > GIFT (1 layer)
    The border into Doily takes off oilcloth.
        GIFT (bare)
    Delivered, bare, in 3 crossings! Nobody could do it in fewer.
    Type "next" for another parcel.

    > hint 0
    That takes one whole number from 1 to 50, as in "hint 5".
    """)
}

test "a number may have commas where a count does" with scenarios {
  Sitting {}.play("""
    {scarf_page}

    > b,c
    The border into Bobbin adds oilcloth.
        oilcloth > GIFT (1 layer)
    The border into Cruet waves it through.
        oilcloth > GIFT (1 layer)
    From Cruet, bound for Doily:
      Doily  takes off oilcloth

    > undo 1,000
    The parcel has made only 2 crossings.

    > u 12,345,678
    The parcel has made only 2 crossings.

    > undo 1,00
    That takes one whole number from 1 up, as in "undo 3".

    > undo 1, 000
    That takes one whole number from 1 up, as in "undo 3".

    > undo 1000,000
    That takes one whole number from 1 up, as in "undo 3".

    > undo 0,001
    That takes one whole number from 1 up, as in "undo 3".

    > undo 1,
    Took back 1 crossing.
    The parcel is in Bobbin:
        oilcloth > GIFT (1 layer)
    From Bobbin, bound for Doily:
      Cruet  waves it through
      Doily  waves it through

    > hint 2,
    Hint: the shortest delivery from here takes 2 crossings. Type this next:
        c d

    > hint ,
    Hint: go to Cruet. The shortest delivery from here takes 2 crossings.

    > hint 1,000
    That takes one whole number from 1 to 50, as in "hint 5".

    > play 1,000
    The puzzles go from 1 to 8. Try "list".

    > surprise 1,000
    == Surprise 1000: A Left Slipper for the Ferryman ==
    The borders were redrawn overnight, and nobody has posted anything since.
    It can be done in 13 crossings.

    Borders go one way. The parcel is in Doily, and its address is Cruet.
      Ambry      -> Bobbin     takes off burlap
                 -> Wimple     takes off oilcloth
      Bobbin     -> Ambry      takes off paper
                 -> Cruet      waves it through
      Cruet      -> Doily      adds oilcloth
                 -> Kerfuffle  takes off oilcloth
    * Doily      -> Ambry      takes off paper
                 -> Bobbin     adds oilcloth
      Grommet    -> Kerfuffle  takes off paper
                 -> Wimple     swaps oilcloth for burlap
      Kerfuffle  -> Bobbin     adds paper
                 -> Cruet      swaps paper for burlap
      Wimple     -> Cruet      takes off paper
                 -> Grommet    takes off oilcloth

    The parcel is in Doily:
        GIFT (bare)
    From Doily, bound for Cruet:
      Ambry   takes off paper  (would refuse it)
      Bobbin  adds oilcloth
    """)
}

test "a comma straight after load or export refuses the line" with scenarios {
  Sitting { files: [("pie.txt", "{pie}\n")] }.play("""
    {scarf_page}

    > b
    The border into Bobbin adds oilcloth.
        oilcloth > GIFT (1 layer)
    From Bobbin, bound for Doily:
      Cruet  waves it through
      Doily  waves it through

    > export,copy.txt
    Put a space after "export", not a comma.

    > export, copy.txt
    Put a space after "export", not a comma.

    > EXPORT,
    Put a space after "export", not a comma.

    > load,pie.txt
    Put a space after "load", not a comma.

    > load ,copy.txt
    Can't load ,copy.txt: it can't be read.

    > load , copy.txt
    Can't load , copy.txt: it can't be read.

    > load ,
    Can't load ,: it can't be read.

    > export a,b.txt
    Wrote a,b.txt.

    > export ,c
    Wrote ,c.

    > hint
    Hint: go to Cruet. The shortest delivery from here takes 2 crossings.

    > load a,b.txt
    == Loaded: A Scarf for Aunt Odile ==
    Aunt Odile is cold, and she will not sign for anything that she has to unwrap.
    It can be done in 3 crossings.

    Borders go one way. The parcel is in Ambry, and its address is Doily.
    * Ambry   -> Bobbin  adds oilcloth
      Bobbin  -> Cruet   waves it through
              -> Doily   waves it through
      Cruet   -> Doily   takes off oilcloth
      Doily   -> Bobbin  waves it through

    The parcel is in Ambry:
        GIFT (bare)
    From Ambry, bound for Doily:
      Bobbin  adds oilcloth
    """)
}

test "the example for go is a country of the puzzle" with scenarios {
  Sitting {
    arguments: "--load pie.txt",
    files: [("pie.txt", "{pie}\n"), ("fruit.txt", "title: Fruit\nstory: Ripe.\n{zed}\n")],
  }.play("""
    {pie_page}

    > go
    Go where? Name a country, as in "go Ford".

    > go marsh
    The border into Marsh swaps tin for wax.
        wax > straw > GIFT (2 layers)
    From Marsh, bound for Mill:
      Ford  takes off wax

    > go
    Go where? Name a country, as in "go Ford".

    > go Ford
    The border into Ford takes off wax.
        straw > GIFT (1 layer)
    From Ford, bound for Mill:
      Ford  adds straw
      Mill  takes off straw

    > load fruit.txt
    == Loaded: Fruit ==
    Ripe.
    {zed_page}

    > GO
    Go where? Name a country, as in "go apple".

    > play 1
    {scarf_page}

    > go
    Go where? Name a country, as in "go Bobbin".
    """)
}

test "help is the same in a loaded puzzle, Bobbin and all" with scenarios {
  Sitting { arguments: "--load pie.txt", files: [("pie.txt", "{pie}\n")] }.play("""
    {pie_page}

    > help
    Deliver the gift to its address with no layers left. A border that takes off
    or swaps a wrapper admits the parcel only if that wrapper is outermost.

      Bobbin, or b  cross into a neighboring country
      b c d         cross several borders in a row
      hint, h       the next crossing of a shortest delivery, if there is one
      hint, h N     the next N crossings, from 1 to 50, as a line to type
      undo, u [N]   take back the last crossing, or the last N
      restart       take them all back
      look          where the parcel is, and the ways on (an empty line does too)
      layers, l     every layer, however many there are
      map, m        every border
      list          the puzzles
      play N        start puzzle N
      next, n       start the next puzzle
      surprise [N]  start a made-up puzzle; the same N gives the same one
      load FILE     start the puzzle in that file
      export        print this puzzle as a puzzle file
      export FILE   write it to a new file, to pass on
      quit, q       leave the post office

    A puzzle file has lines like these, in any order:

      {pie.replace("\n", "\n  ")}

    The story and the layers (outermost first) are optional, and a line that
    begins with # is ignored. There may be 10 countries and 4 wrappers, whose
    names have 1 to 20 letters. To go to a country, type its whole name, or a
    start of it that isn't a command and that no other name has. To start
    the program at a puzzle file, run it with --load FILE.
    """)
}
