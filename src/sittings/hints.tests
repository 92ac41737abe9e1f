// Sittings that ask for hints of several crossings.
import server/scenarios
import ../samples { pie }
import ./pages { clock_page, marmalade_page, pie_page, scarf_page, trombone_page }
import ./sitting { Sitting }

test "a long hint gives the next crossings, or all that are left" with scenarios {
  Sitting {}.play("""
    {scarf_page}

    > hint 2
    Hint: the shortest delivery from here takes 3 crossings. Type this next:
        b c

    > hint
    Hint: go to Bobbin. The shortest delivery from here takes 3 crossings.

    > H 1
    Hint: the shortest delivery from here takes 3 crossings. Type this next:
        b

    > hint 3
    Hint: the shortest delivery from here takes 3 crossings. Type this next:
        b c d

    > h 50
    Hint: the shortest delivery from here takes 3 crossings. Type this next:
        b c d

    > b c
    The border into Bobbin adds oilcloth.
        oilcloth > GIFT (1 layer)
    The border into Cruet waves it through.
        oilcloth > GIFT (1 layer)
    From Cruet, bound for Doily:
      Doily  takes off oilcloth

    > hint 4
    Hint: the shortest delivery from here takes 1 crossing. Type this next:
        d

    > d
    The border into Doily takes off oilcloth.
        GIFT (bare)
    Delivered, bare, in 3 crossings! Nobody could do it in fewer.
    Type "next" for another parcel.

    > hint 4
    The gift has already been delivered.

    > undo 3
    Took back 3 crossings.
    The parcel is in Ambry:
        GIFT (bare)
    From Ambry, bound for Doily:
      Bobbin  adds oilcloth

    > hint 2
    Hint: the shortest delivery from here takes 3 crossings. Type this next:
        b c
    """)
}

test "the longest hints fit on one line" with scenarios {
  Sitting { arguments: "8" }.play("""
    == Puzzle 8: A Snow Globe for the Postmaster General ==
    All ten countries have signed a treaty to simplify the post. This is the
    result.
    It can be done in 42 crossings.

    Borders go one way. The parcel is in Ambry, and its address is Wimple.
    * Ambry      -> Bobbin     adds oilcloth
      Bobbin     -> Grommet    adds burlap
      Cruet      -> Fussmark   adds paper
                 -> Tizzy      adds burlap
      Doily      -> Etui       swaps felt for burlap
                 -> Kerfuffle  waves it through
      Etui       -> Cruet      takes off burlap
                 -> Grommet    adds paper
                 -> Wimple     adds paper
      Fussmark   -> Tizzy      takes off paper
                 -> Wimple     takes off paper
      Grommet    -> Cruet      waves it through
                 -> Doily      waves it through
      Kerfuffle  -> Cruet      adds paper
                 -> Fussmark   adds burlap
      Tizzy      -> Doily      takes off oilcloth
                 -> Grommet    adds felt
      Wimple     -> Etui       swaps burlap for paper
                 -> Fussmark   takes off burlap

    The parcel is in Ambry:
        GIFT (bare)
    From Ambry, bound for Wimple:
      Bobbin  adds oilcloth

    > hint 50
    Hint: the shortest delivery from here takes 42 crossings. Type this next:
        b g c f w e g c t g d e c f w f t g d e c t g d e c f w f t d k c t g d e c f w f w

    > hint 42
    Hint: the shortest delivery from here takes 42 crossings. Type this next:
        b g c f w e g c t g d e c f w f t g d e c t g d e c f w f t d k c t g d e c f w f w

    > hint 41
    Hint: the shortest delivery from here takes 42 crossings. Type this next:
        b g c f w e g c t g d e c f w f t g d e c t g d e c f w f t d k c t g d e c f w f

    > undo
    There's nothing to undo.
    """)
}

test "a long hint in a surprise" with scenarios {
  Sitting {}.play("""
    {scarf_page}

    > surprise 42
    == Surprise 42: A Trombone for Uncle Osric ==
    {trombone_page}

    > hint 6
    Hint: the shortest delivery from here takes 15 crossings. Type this next:
        f e c f e c

    > hint 15
    Hint: the shortest delivery from here takes 15 crossings. Type this next:
        f e c f e c f e c t k b c f e

    > hint
    Hint: go to Fussmark. The shortest delivery from here takes 15 crossings.
    """)
}

test "with no delivery left, a hint of any length says how far to undo" with scenarios {
  Sitting { arguments: "2" }.play("""
    {marmalade_page}

    > b c d b
    The border into Bobbin adds paper.
        paper > GIFT (1 layer)
    The border into Cruet swaps paper for felt.
        felt > GIFT (1 layer)
    The border into Doily takes off felt.
        GIFT (bare)
    The border into Bobbin adds oilcloth.
        oilcloth > GIFT (1 layer)
    From Bobbin, bound for Etui:
      Cruet  swaps paper for felt  (would refuse it)

    > hint 5
    Hint: no bare delivery exists from here, by any route.
    Type "undo 4" to go back to the last stop that had one.

    > hint
    Hint: no bare delivery exists from here, by any route.
    Type "undo 4" to go back to the last stop that had one.

    > undo 2
    Took back 2 crossings.
    The parcel is in Cruet:
        felt > GIFT (1 layer)
    From Cruet, bound for Etui:
      Ambry  waves it through
      Doily  takes off felt

    > hint 5
    Hint: no bare delivery exists from here, by any route.
    Type "undo 2" to go back to the last stop that had one.
    """)
}

test "after an undo, a long hint starts from the stop that was gone back to" with scenarios {
  Sitting { arguments: "4" }.play("""
    == Puzzle 4: A Cuckoo Clock for Cousin Bram ==
    {clock_page}

    > b c a d e
    The border into Bobbin adds paper.
        paper > paper > paper > GIFT (3 layers)
    The border into Cruet adds paper.
        paper > paper > paper > paper > GIFT (4 layers)
    The border into Ambry adds paper.
        paper > paper > paper > paper > paper > GIFT (5 layers)
    The border into Doily waves it through.
        paper > paper > paper > paper > paper > GIFT (5 layers)
    This is the address, but nobody will sign for it while it's wrapped.
    The border into Etui takes off paper.
        paper > paper > paper > paper > GIFT (4 layers)
    From Etui, bound for Doily:
      Fussmark  takes off paper

    > hint 5
    Hint: no bare delivery exists from here, by any route.
    Type "undo 2" to go back to the last stop that had one.

    > undo 2
    Took back 2 crossings.
    The parcel is in Ambry:
        paper > paper > paper > paper > paper > GIFT (5 layers)
    From Ambry, bound for Doily:
      Bobbin  adds paper
      Doily   waves it through

    > hint 20
    Hint: the shortest delivery from here takes 12 crossings. Type this next:
        b c a d e f g d e f g d

    > layers
        paper > paper > paper > paper > paper > GIFT (5 layers)
    """)
}

test "a long hint settles each tie by the alphabet" with scenarios {
  file = """
    title: Two Ways Round
    from: Yard
    to: Inn
    layers: Wax
    Yard -> Zoo takes off wax
    Yard -> orchard takes off wax
    Zoo -> Pond adds tin
    orchard -> Pond adds tin
    Pond -> Well takes off tin
    Pond -> barn takes off tin
    Well -> Inn waves it through
    barn -> Inn waves it through
    """
  Sitting { arguments: "--load two.txt", files: [("two.txt", "{file}\n")] }.play("""
    == Loaded: Two Ways Round ==
    It can be done in 4 crossings.

    Borders go one way. The parcel is in Yard, and its address is Inn.
      barn     -> Inn      waves it through
      orchard  -> Pond     adds tin
      Pond     -> barn     takes off tin
               -> Well     takes off tin
      Well     -> Inn      waves it through
    * Yard     -> orchard  takes off Wax
               -> Zoo      takes off Wax
      Zoo      -> Pond     adds tin

    The parcel is in Yard:
        Wax > GIFT (1 layer)
    From Yard, bound for Inn:
      orchard  takes off Wax
      Zoo      takes off Wax

    > hint 9
    Hint: the shortest delivery from here takes 4 crossings. Type this next:
        o p b i

    > z
    The border into Zoo takes off Wax.
        GIFT (bare)
    From Zoo, bound for Inn:
      Pond  adds tin

    > hint 2
    Hint: the shortest delivery from here takes 3 crossings. Type this next:
        p b

    > p w
    The border into Pond adds tin.
        tin > GIFT (1 layer)
    The border into Well takes off tin.
        GIFT (bare)
    From Well, bound for Inn:
      Inn  waves it through

    > hint 9
    Hint: the shortest delivery from here takes 1 crossing. Type this next:
        i

    > restart
    Returned to sender.
    The parcel is in Yard:
        Wax > GIFT (1 layer)
    From Yard, bound for Inn:
      orchard  takes off Wax
      Zoo      takes off Wax

    > o p b i
    The border into orchard takes off Wax.
        GIFT (bare)
    The border into Pond adds tin.
        tin > GIFT (1 layer)
    The border into barn takes off tin.
        GIFT (bare)
    The border into Inn waves it through.
        GIFT (bare)
    Delivered, bare, in 4 crossings! Nobody could do it in fewer.
    Type "next" for another parcel.
    """)
}

test "a long hint in 1,200 layers" with scenarios {
  file = """
    title: The Onion
    from: Shed
    to: Vestry
    layers:{" skin".repeat(1200)}
    Shed -> Shed takes off skin
    Shed -> Vestry waves it through
    """
  Sitting { arguments: "--load onion.txt", files: [("onion.txt", "{file}\n")] }.play("""
    == Loaded: The Onion ==
    It can be done in 1,201 crossings.

    Borders go one way. The parcel is in Shed, and its address is Vestry.
    * Shed  -> Shed    takes off skin
            -> Vestry  waves it through

    The parcel is in Shed:
        skin > skin > skin > skin > skin > skin > skin > skin > skin > skin >
        skin > skin > skin > skin > skin > skin > skin > skin > skin > skin >
        skin > skin > skin > skin > ...1,176 more... > GIFT (1,200 layers)
    From Shed, bound for Vestry:
      Shed    takes off skin
      Vestry  waves it through

    > hint 50
    Hint: the shortest delivery from here takes 1,201 crossings. Type this next:
        s s s s s s s s s s s s s s s s s s s s s s s s s s s s s s s s s s s s s s s s s s s s s s s s s s

    > s
    The border into Shed takes off skin.
        skin > skin > skin > skin > skin > skin > skin > skin > skin > skin >
        skin > skin > skin > skin > skin > skin > skin > skin > skin > skin >
        skin > skin > skin > skin > ...1,175 more... > GIFT (1,199 layers)
    From Shed, bound for Vestry:
      Shed    takes off skin
      Vestry  waves it through

    > hint 3
    Hint: the shortest delivery from here takes 1,200 crossings. Type this next:
        s s s
    """)
}

test "a long hint spells out a country whose initial wouldn't do" with scenarios {
  Sitting { arguments: "--load pie.txt", files: [("pie.txt", "{pie}\n")] }.play("""
    {pie_page}

    > hint 5
    Hint: the shortest delivery from here takes 3 crossings. Type this next:
        marsh f mill

    > marsh f mill
    The border into Marsh swaps tin for wax.
        wax > straw > GIFT (2 layers)
    The border into Ford takes off wax.
        straw > GIFT (1 layer)
    The border into Mill takes off straw.
        GIFT (bare)
    Delivered, bare, in 3 crossings! Nobody could do it in fewer.
    Type "next" for another parcel.
    """)
}
