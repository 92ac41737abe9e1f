// Sittings that cross borders, take crossings back, and move from puzzle to puzzle.
import server/scenarios
import ./pages { marmalade_page, scarf_page }
import ./sitting { Sitting }

test "a wrapped arrival is no delivery, and a delivered gift stays where it is" with scenarios {
  Sitting {}.play("""
    {scarf_page}

    > list
      1  A Scarf for Aunt Odile                   3 crossings
      2  Marmalade for the Twins                  6 crossings
      3  A Teapot for the Vicar                   7 crossings
      4  A Cuckoo Clock for Cousin Bram           15 crossings
      5  A Kite for Little Ines                   12 crossings
      6  An Accordion for the Lighthouse Keeper   19 crossings
      7  A Thimble for Mother                     24 crossings
      8  A Snow Globe for the Postmaster General  42 crossings

    > b d
    The border into Bobbin adds oilcloth.
        oilcloth > GIFT (1 layer)
    The border into Doily waves it through.
        oilcloth > GIFT (1 layer)
    This is the address, but nobody will sign for it while it's wrapped.
    From Doily, bound for Doily:
      Bobbin  waves it through

    > b c d
    The border into Bobbin waves it through.
        oilcloth > GIFT (1 layer)
    The border into Cruet waves it through.
        oilcloth > GIFT (1 layer)
    The border into Doily takes off oilcloth.
        GIFT (bare)
    Delivered, bare, in 5 crossings! It can be done in 3.
    Type "next" for another parcel.

    > b c
    The gift has arrived, and is staying in Doily.
    The rest of that route is called off.
    Delivered, bare, in 5 crossings! It can be done in 3.
    Type "next" for another parcel.

    > hint
    The gift has already been delivered.

    > next
    {marmalade_page}

    > quit
    The post office is closed. Goodbye!

    > b
    """)
}

test "a refused crossing calls off the rest of its route" with scenarios {
  Sitting { arguments: "3" }.play("""
    == Puzzle 3: A Teapot for the Vicar ==
    Three inspectors wait along one road. Dress for the last of them first.
    It can be done in 7 crossings.

    Borders go one way. The parcel is in Ambry, and its address is Fussmark.
    * Ambry   -> Bobbin    adds oilcloth
              -> Cruet     adds paper
              -> Doily     takes off burlap
      Bobbin  -> Ambry     adds burlap
              -> Cruet     swaps oilcloth for paper
      Cruet   -> Ambry     swaps paper for felt
      Doily   -> Ambry     waves it through
              -> Etui      takes off oilcloth
      Etui    -> Fussmark  takes off felt

    The parcel is in Ambry:
        GIFT (bare)
    From Ambry, bound for Fussmark:
      Bobbin  adds oilcloth
      Cruet   adds paper
      Doily   takes off burlap  (would refuse it)

    > d a
    Refused! The border into Doily admits only burlap, and sees a bare gift.
    The rest of that route is called off.
    From Ambry, bound for Fussmark:
      Bobbin  adds oilcloth
      Cruet   adds paper
      Doily   takes off burlap  (would refuse it)

    > d
    Refused! The border into Doily admits only burlap, and sees a bare gift.
    From Ambry, bound for Fussmark:
      Bobbin  adds oilcloth
      Cruet   adds paper
      Doily   takes off burlap  (would refuse it)

    > c a b a
    The border into Cruet adds paper.
        paper > GIFT (1 layer)
    The border into Ambry swaps paper for felt.
        felt > GIFT (1 layer)
    The border into Bobbin adds oilcloth.
        oilcloth > felt > GIFT (2 layers)
    The border into Ambry adds burlap.
        burlap > oilcloth > felt > GIFT (3 layers)
    From Ambry, bound for Fussmark:
      Bobbin  adds oilcloth
      Cruet   adds paper
      Doily   takes off burlap

    > layers
        burlap > oilcloth > felt > GIFT (3 layers)

    > k a
    No border leads from Ambry to Kerfuffle.
    The rest of that route is called off.
    From Ambry, bound for Fussmark:
      Bobbin  adds oilcloth
      Cruet   adds paper
      Doily   takes off burlap

    > undo 4
    Took back 4 crossings.
    The parcel is in Ambry:
        GIFT (bare)
    From Ambry, bound for Fussmark:
      Bobbin  adds oilcloth
      Cruet   adds paper
      Doily   takes off burlap  (would refuse it)

    > undo
    There's nothing to undo.
    """)
}

test "puzzles 5, 6 and 7 are delivered in turn by typing their hints" with scenarios {
  Sitting { arguments: "5" }.play("""
    == Puzzle 5: A Kite for Little Ines ==
    Fussmark is only four crossings away. Getting the felt off again is another
    matter.
    It can be done in 12 crossings.

    Borders go one way. The parcel is in Ambry, and its address is Fussmark.
    * Ambry     -> Cruet     takes off paper
                -> Etui      adds felt
      Bobbin    -> Etui      swaps oilcloth for paper
      Cruet     -> Ambry     takes off burlap
                -> Etui      waves it through
                -> Fussmark  waves it through
      Doily     -> Ambry     adds paper
      Etui      -> Ambry     adds paper
                -> Doily     adds burlap
      Fussmark  -> Bobbin    swaps felt for oilcloth

    The parcel is in Ambry:
        GIFT (bare)
    From Ambry, bound for Fussmark:
      Cruet  takes off paper  (would refuse it)
      Etui   adds felt

    > hint 50
    Hint: the shortest delivery from here takes 12 crossings. Type this next:
        e a c f b e d a c a c f

    > e a c f b e d a c a c f
    The border into Etui adds felt.
        felt > GIFT (1 layer)
    The border into Ambry adds paper.
        paper > felt > GIFT (2 layers)
    The border into Cruet takes off paper.
        felt > GIFT (1 layer)
    The border into Fussmark waves it through.
        felt > GIFT (1 layer)
    This is the address, but nobody will sign for it while it's wrapped.
    The border into Bobbin swaps felt for oilcloth.
        oilcloth > GIFT (1 layer)
    The border into Etui swaps oilcloth for paper.
        paper > GIFT (1 layer)
    The border into Doily adds burlap.
        burlap > paper > GIFT (2 layers)
    The border into Ambry adds paper.
        paper > burlap > paper > GIFT (3 layers)
    The border into Cruet takes off paper.
        burlap > paper > GIFT (2 layers)
    The border into Ambry takes off burlap.
        paper > GIFT (1 layer)
    The border into Cruet takes off paper.
        GIFT (bare)
    The border into Fussmark waves it through.
        GIFT (bare)
    Delivered, bare, in 12 crossings! Nobody could do it in fewer.
    Type "next" for another parcel.

    > n
    == Puzzle 6: An Accordion for the Lighthouse Keeper ==
    Grommet insists on oilcloth. There is one supplier, and it's nowhere near the
    door.
    It can be done in 19 crossings.

    Borders go one way. The parcel is in Ambry, and its address is Grommet.
    * Ambry     -> Etui      adds felt
                -> Fussmark  adds paper
      Bobbin    -> Grommet   takes off oilcloth
      Cruet     -> Ambry     takes off felt
                -> Etui      takes off felt
      Doily     -> Etui      waves it through
                -> Fussmark  takes off oilcloth
      Etui      -> Bobbin    takes off paper
                -> Cruet     waves it through
                -> Fussmark  waves it through
      Fussmark  -> Ambry     adds felt
                -> Doily     swaps paper for oilcloth
      Grommet   -> Cruet     swaps felt for paper

    The parcel is in Ambry:
        GIFT (bare)
    From Ambry, bound for Grommet:
      Etui      adds felt
      Fussmark  adds paper

    > hint 50
    Hint: the shortest delivery from here takes 19 crossings. Type this next:
        f d e f a e c e c a f a e c e c e b g

    > f d e f a e c e c a f a e c e c e b g
    The border into Fussmark adds paper.
        paper > GIFT (1 layer)
    The border into Doily swaps paper for oilcloth.
        oilcloth > GIFT (1 layer)
    The border into Etui waves it through.
        oilcloth > GIFT (1 layer)
    The border into Fussmark waves it through.
        oilcloth > GIFT (1 layer)
    The border into Ambry adds felt.
        felt > oilcloth > GIFT (2 layers)
    The border into Etui adds felt.
        felt > felt > oilcloth > GIFT (3 layers)
    The border into Cruet waves it through.
        felt > felt > oilcloth > GIFT (3 layers)
    The border into Etui takes off felt.
        felt > oilcloth > GIFT (2 layers)
    The border into Cruet waves it through.
        felt > oilcloth > GIFT (2 layers)
    The border into Ambry takes off felt.
        oilcloth > GIFT (1 layer)
    The border into Fussmark adds paper.
        paper > oilcloth > GIFT (2 layers)
    The border into Ambry adds felt.
        felt > paper > oilcloth > GIFT (3 layers)
    The border into Etui adds felt.
        felt > felt > paper > oilcloth > GIFT (4 layers)
    The border into Cruet waves it through.
        felt > felt > paper > oilcloth > GIFT (4 layers)
    The border into Etui takes off felt.
        felt > paper > oilcloth > GIFT (3 layers)
    The border into Cruet waves it through.
        felt > paper > oilcloth > GIFT (3 layers)
    The border into Etui takes off felt.
        paper > oilcloth > GIFT (2 layers)
    The border into Bobbin takes off paper.
        oilcloth > GIFT (1 layer)
    The border into Grommet takes off oilcloth.
        GIFT (bare)
    Delivered, bare, in 19 crossings! Nobody could do it in fewer.
    Type "next" for another parcel.

    > n
    == Puzzle 7: A Thimble for Mother ==
    Grandmother wrapped this one herself. It's the size of a hatbox.
    It can be done in 24 crossings.

    Borders go one way. The parcel is in Ambry, and its address is Grommet.
    * Ambry     -> Fussmark  adds oilcloth
                -> Grommet   takes off felt
      Bobbin    -> Doily     adds oilcloth
                -> Grommet   takes off paper
      Cruet     -> Doily     takes off oilcloth
                -> Etui      takes off oilcloth
      Doily     -> Ambry     takes off oilcloth
                -> Cruet     swaps burlap for oilcloth
                -> Fussmark  adds burlap
      Etui      -> Fussmark  takes off oilcloth
      Fussmark  -> Bobbin    takes off burlap
                -> Etui      takes off paper
                -> Grommet   waves it through
      Grommet   -> Bobbin    waves it through
                -> Cruet     adds oilcloth

    The parcel is in Ambry:
        felt > burlap > oilcloth > paper > oilcloth > felt > burlap > oilcloth >
        paper > oilcloth > burlap > felt > GIFT (12 layers)
    From Ambry, bound for Grommet:
      Fussmark  adds oilcloth
      Grommet   takes off felt

    > hint 50
    Hint: the shortest delivery from here takes 24 crossings. Type this next:
        g c d c e f e f g b d a g c d c e f e f b d a g

    > g c d c e f e f g b d a g c d c e f e f b d a g
    The border into Grommet takes off felt.
        burlap > oilcloth > paper > oilcloth > felt > burlap > oilcloth > paper >
        oilcloth > burlap > felt > GIFT (11 layers)
    This is the address, but nobody will sign for it while it's wrapped.
    The border into Cruet adds oilcloth.
        oilcloth > burlap > oilcloth > paper > oilcloth > felt > burlap >
        oilcloth > paper > oilcloth > burlap > felt > GIFT (12 layers)
    The border into Doily takes off oilcloth.
        burlap > oilcloth > paper > oilcloth > felt > burlap > oilcloth > paper >
        oilcloth > burlap > felt > GIFT (11 layers)
    The border into Cruet swaps burlap for oilcloth.
        oilcloth > oilcloth > paper > oilcloth > felt > burlap > oilcloth >
        paper > oilcloth > burlap > felt > GIFT (11 layers)
    The border into Etui takes off oilcloth.
        oilcloth > paper > oilcloth > felt > burlap > oilcloth > paper >
        oilcloth > burlap > felt > GIFT (10 layers)
    The border into Fussmark takes off oilcloth.
        paper > oilcloth > felt > burlap > oilcloth > paper > oilcloth > burlap >
        felt > GIFT (9 layers)
    The border into Etui takes off paper.
        oilcloth > felt > burlap > oilcloth > paper > oilcloth > burlap > felt >
        GIFT (8 layers)
    The border into Fussmark takes off oilcloth.
        felt > burlap > oilcloth > paper > oilcloth > burlap > felt >
        GIFT (7 layers)
    The border into Grommet waves it through.
        felt > burlap > oilcloth > paper > oilcloth > burlap > felt >
        GIFT (7 layers)
    This is the address, but nobody will sign for it while it's wrapped.
    The border into Bobbin waves it through.
        felt > burlap > oilcloth > paper > oilcloth > burlap > felt >
        GIFT (7 layers)
    The border into Doily adds oilcloth.
        oilcloth > felt > burlap > oilcloth > paper > oilcloth > burlap > felt >
        GIFT (8 layers)
    The border into Ambry takes off oilcloth.
        felt > burlap > oilcloth > paper > oilcloth > burlap > felt >
        GIFT (7 layers)
    The border into Grommet takes off felt.
        burlap > oilcloth > paper > oilcloth > burlap > felt > GIFT (6 layers)
    This is the address, but nobody will sign for it while it's wrapped.
    The border into Cruet adds oilcloth.
        oilcloth > burlap > oilcloth > paper > oilcloth > burlap > felt >
        GIFT (7 layers)
    The border into Doily takes off oilcloth.
        burlap > oilcloth > paper > oilcloth > burlap > felt > GIFT (6 layers)
    The border into Cruet swaps burlap for oilcloth.
        oilcloth > oilcloth > paper > oilcloth > burlap > felt > GIFT (6 layers)
    The border into Etui takes off oilcloth.
        oilcloth > paper > oilcloth > burlap > felt > GIFT (5 layers)
    The border into Fussmark takes off oilcloth.
        paper > oilcloth > burlap > felt > GIFT (4 layers)
    The border into Etui takes off paper.
        oilcloth > burlap > felt > GIFT (3 layers)
    The border into Fussmark takes off oilcloth.
        burlap > felt > GIFT (2 layers)
    The border into Bobbin takes off burlap.
        felt > GIFT (1 layer)
    The border into Doily adds oilcloth.
        oilcloth > felt > GIFT (2 layers)
    The border into Ambry takes off oilcloth.
        felt > GIFT (1 layer)
    The border into Grommet takes off felt.
        GIFT (bare)
    Delivered, bare, in 24 crossings! Nobody could do it in fewer.
    Type "next" for another parcel.
    """)
}
