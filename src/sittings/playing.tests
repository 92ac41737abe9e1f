// Sittings that cross borders, take crossings back, and move from puzzle to puzzle.
import server/scenarios
import ./pages { marmalade_page, scarf_page }
import ./sitting { Sitting }

test "a wrapped arrival is no delivery, and a delivered gift stays where it is" with scenarios {
  Sitting {}.play("""
    {scarf_page}

    > list
      1  A Scarf for Aunt Odile                   3 crossings
      2  Marmalade for the Twins                  6 crossings
      3  A Teapot for the Vicar                   7 crossings
      4  A Cuckoo Clock for Cousin Bram           15 crossings
      5  A Kite for Little Ines                   12 crossings
      6  An Accordion for the Lighthouse Keeper   19 crossings
      7  A Thimble for Mother                     24 crossings
      8  A Snow Globe for the Postmaster General  42 crossings

    > b d
    The border into Bobbin adds oilcloth.
        oilcloth > GIFT (1 layer)
    The border into Doily waves it through.
        oilcloth > GIFT (1 layer)
    This is the address, but nobody will sign for it while it's wrapped.
    From Doily, bound for Doily:
      Bobbin  waves it through

    > b c d
    The border into Bobbin waves it through.
        oilcloth > GIFT (1 layer)
    The border into Cruet waves it through.
        oilcloth > GIFT (1 layer)
    The border into Doily takes off oilcloth.
        GIFT (bare)
    Delivered, bare, in 5 crossings! It can be done in 3.
    Type "next" for another parcel.

    > b c
    The gift has arrived, and is staying in Doily.
    The rest of that route is called off.
    Delivered, bare, in 5 crossings! It can be done in 3.
    Type "next" for another parcel.

    > hint
    The gift has already been delivered.

    > next
    {marmalade_page}

    > quit
    The post office is closed. Goodbye!

    > b
    """)
}

test "a refused crossing calls off the rest of its route" with scenarios {
  Sitting { arguments: "3" }.play("""
    == Puzzle 3: A Teapot for the Vicar ==
    Three inspectors wait along one road. Dress for the last of them first.
    It can be done in 7 crossings.

    Borders go one way. The parcel is in Ambry, and its address is Fussmark.
    * Ambry   -> Bobbin    adds oilcloth
              -> Cruet     adds paper
              -> Doily     takes off burlap
      Bobbin  -> Ambry     adds burlap
              -> Cruet     swaps oilcloth for paper
      Cruet   -> Ambry     swaps paper for felt
      Doily   -> Ambry     waves it through
              -> Etui      takes off oilcloth
      Etui    -> Fussmark  takes off felt

    The parcel is in Ambry:
        GIFT (bare)
    From Ambry, bound for Fussmark:
      Bobbin  adds oilcloth
      Cruet   adds paper
      Doily   takes off burlap  (would refuse it)

    > d a
    Refused! The border into Doily admits only burlap, and sees a bare gift.
    The rest of that route is called off.
    From Ambry, bound for Fussmark:
      Bobbin  adds oilcloth
      Cruet   adds paper
      Doily   takes off burlap  (would refuse it)

    > d
    Refused! The border into Doily admits only burlap, and sees a bare gift.
    From Ambry, bound for Fussmark:
      Bobbin  adds oilcloth
      Cruet   adds paper
      Doily   takes off burlap  (would refuse it)

    > c a b a
    The border into Cruet adds paper.
        paper > GIFT (1 layer)
    The border into Ambry swaps paper for felt.
        felt > GIFT (1 layer)
    The border into Bobbin adds oilcloth.
        oilcloth > felt > GIFT (2 layers)
    The border into Ambry adds burlap.
        burlap > oilcloth > felt > GIFT (3 layers)
    From Ambry, bound for Fussmark:
      Bobbin  adds oilcloth
      Cruet   adds paper
      Doily   takes off burlap

    > layers
        burlap > oilcloth > felt > GIFT (3 layers)

    > k a
    No border leads from Ambry to Kerfuffle.
    The rest of that route is called off.
    From Ambry, bound for Fussmark:
      Bobbin  adds oilcloth
      Cruet   adds paper
      Doily   takes off burlap

    > undo 4
    Took back 4 crossings.
    The parcel is in Ambry:
        GIFT (bare)
    From Ambry, bound for Fussmark:
      Bobbin  adds oilcloth
      Cruet   adds paper
      Doily   takes off burlap  (would refuse it)

    > undo
    There's nothing to undo.
    """)
}
