// Sittings that export a puzzle, and load it again.
import server/scenarios
import ../samples { pie }
import ./pages { clock_page, pie_page, scarf_page, trombone_page }
import ./sitting { Sitting }

test "an export is the puzzle as it began, and never replaces a file" with scenarios {
  Sitting { arguments: "4", files: [("pie.txt", "{pie}\n")] }.play("""
    == Puzzle 4: A Cuckoo Clock for Cousin Bram ==
    {clock_page}

    > b c
    The border into Bobbin adds paper.
        paper > paper > paper > GIFT (3 layers)
    The border into Cruet adds paper.
        paper > paper > paper > paper > GIFT (4 layers)
    From Cruet, bound for Doily:
      Ambry  adds paper

    > export
    title: A Cuckoo Clock for Cousin Bram
    story: The north hands out paper and the south collects it. Nobody lets you back north.
    from: Ambry
    to: Doily
    layers: paper paper
    Ambry -> Bobbin adds paper
    Ambry -> Doily waves it through
    Bobbin -> Cruet adds paper
    Cruet -> Ambry adds paper
    Doily -> Etui takes off paper
    Etui -> Fussmark takes off paper
    Fussmark -> Grommet takes off paper
    Grommet -> Doily takes off paper

    > export clock.txt
    Wrote clock.txt.

    > export clock.txt
    Can't export: clock.txt already exists.

    > export pie.txt
    Can't export: pie.txt already exists.

    > export nowhere/clock.txt
    Can't export: nowhere/clock.txt can't be written.

    > hint
    Hint: go to Ambry. The shortest delivery from here takes 13 crossings.

    > load clock.txt
    == Loaded: A Cuckoo Clock for Cousin Bram ==
    {clock_page}

    > hint
    Hint: go to Bobbin. The shortest delivery from here takes 15 crossings.

    > w
    No country or command is called "w". Try "help".

    > load pie.txt
    {pie_page}
    """)
}

test "a surprise can be passed on as a file" with scenarios {
  Sitting {}.play("""
    {scarf_page}

    > surprise 42
    == Surprise 42: A Trombone for Uncle Osric ==
    {trombone_page}

    > f
    The border into Fussmark adds burlap.
        burlap > GIFT (1 layer)
    From Fussmark, bound for Etui:
      Etui    waves it through
      Wimple  takes off felt    (would refuse it)

    > export trombone.txt
    Wrote trombone.txt.

    > load trombone.txt
    == Loaded: A Trombone for Uncle Osric ==
    {trombone_page}

    > hint
    Hint: go to Fussmark. The shortest delivery from here takes 15 crossings.

    > export
    title: A Trombone for Uncle Osric
    story: The borders were redrawn overnight, and nobody has posted anything since.
    from: Wimple
    to: Etui
    Bobbin -> Cruet takes off burlap
    Bobbin -> Fussmark adds oilcloth
    Cruet -> Fussmark waves it through
    Cruet -> Tizzy takes off oilcloth
    Etui -> Cruet adds oilcloth
    Etui -> Wimple swaps burlap for felt
    Fussmark -> Etui waves it through
    Fussmark -> Wimple takes off felt
    Kerfuffle -> Bobbin takes off oilcloth
    Kerfuffle -> Wimple takes off oilcloth
    Tizzy -> Fussmark takes off felt
    Tizzy -> Kerfuffle takes off oilcloth
    Wimple -> Cruet takes off oilcloth
    Wimple -> Fussmark adds burlap
    """)
}
