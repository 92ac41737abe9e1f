// The introductions that several sittings print. Those with no heading appear under more than one.

pub const scarf_page = """
  == Puzzle 1: A Scarf for Aunt Odile ==
  Aunt Odile is cold, and she will not sign for anything that she has to unwrap.
  It can be done in 3 crossings.

  Borders go one way. The parcel is in Ambry, and its address is Doily.
  * Ambry   -> Bobbin  adds oilcloth
    Bobbin  -> Cruet   waves it through
            -> Doily   waves it through
    Cruet   -> Doily   takes off oilcloth
    Doily   -> Bobbin  waves it through

  The parcel is in Ambry:
      GIFT (bare)
  From Ambry, bound for Doily:
    Bobbin  adds oilcloth
  """

pub const marmalade_page = """
  == Puzzle 2: Marmalade for the Twins ==
  Etui admits only burlap, and Doily only felt, which no border hands out for
  free.
  It can be done in 6 crossings.

  Borders go one way. The parcel is in Ambry, and its address is Etui.
  * Ambry   -> Bobbin  adds paper
            -> Cruet   adds burlap
    Bobbin  -> Cruet   swaps paper for felt
    Cruet   -> Ambry   waves it through
            -> Doily   takes off felt
    Doily   -> Bobbin  adds oilcloth
            -> Etui    takes off burlap

  The parcel is in Ambry:
      GIFT (bare)
  From Ambry, bound for Etui:
    Bobbin  adds paper
    Cruet   adds burlap
  """

pub const clock_page = """
  The north hands out paper and the south collects it. Nobody lets you back
  north.
  It can be done in 15 crossings.

  Borders go one way. The parcel is in Ambry, and its address is Doily.
  * Ambry     -> Bobbin    adds paper
              -> Doily     waves it through
    Bobbin    -> Cruet     adds paper
    Cruet     -> Ambry     adds paper
    Doily     -> Etui      takes off paper
    Etui      -> Fussmark  takes off paper
    Fussmark  -> Grommet   takes off paper
    Grommet   -> Doily     takes off paper

  The parcel is in Ambry:
      paper > paper > GIFT (2 layers)
  From Ambry, bound for Doily:
    Bobbin  adds paper
    Doily   waves it through
  """

pub const trombone_page = """
  The borders were redrawn overnight, and nobody has posted anything since.
  It can be done in 15 crossings.

  Borders go one way. The parcel is in Wimple, and its address is Etui.
    Bobbin     -> Cruet      takes off burlap
               -> Fussmark   adds oilcloth
    Cruet      -> Fussmark   waves it through
               -> Tizzy      takes off oilcloth
    Etui       -> Cruet      adds oilcloth
               -> Wimple     swaps burlap for felt
    Fussmark   -> Etui       waves it through
               -> Wimple     takes off felt
    Kerfuffle  -> Bobbin     takes off oilcloth
               -> Wimple     takes off oilcloth
    Tizzy      -> Fussmark   takes off felt
               -> Kerfuffle  takes off oilcloth
  * Wimple     -> Cruet      takes off oilcloth
               -> Fussmark   adds burlap

  The parcel is in Wimple:
      GIFT (bare)
  From Wimple, bound for Etui:
    Cruet     takes off oilcloth  (would refuse it)
    Fussmark  adds burlap
  """

pub const pie_page = """
  == Loaded: A Pie for the Miller ==
  The ford is deep.
  It can be done in 3 crossings.

  Borders go one way. The parcel is in Market, and its address is Mill.
    Ford    -> Ford    adds straw
            -> Mill    takes off straw
  * Market  -> Marsh   swaps tin for wax
    Marsh   -> Ford    takes off wax
    Mill    -> Market  waves it through

  The parcel is in Market:
      tin > straw > GIFT (2 layers)
  From Market, bound for Mill:
    Marsh  swaps tin for wax
  """

// The smallest of puzzle files, without its title.
pub const zed = "from: Zed\nto: apple\nZed -> apple waves it through"

pub const zed_page = """
  It can be done in 1 crossing.

  Borders go one way. The parcel is in Zed, and its address is apple.
  * Zed  -> apple  waves it through

  The parcel is in Zed:
      GIFT (bare)
  From Zed, bound for apple:
    apple  waves it through
  """
