// Sittings that load puzzle files, or are told why they can't.
import server/scenarios
import ../samples { odd_and_even, pie }
import ./pages { pie_page, scarf_page }
import ./sitting { Sitting }

const wood = """
  title: The Wood
  from: Ash
  to: Juniper
  Ash -> Birch adds bark
  Birch -> Cedar adds sap
  Cedar -> Dogwood adds moss
  Dogwood -> Elm adds leaf
  Elm -> Fir waves it through
  Fir -> Gum takes off leaf
  Gum -> Holly takes off moss
  Holly -> Ivy takes off sap
  Ivy -> Juniper takes off bark
  """

const onion = """
  title: An Onion
  from: Home
  to: Home
  layers: net skin skin skin skin skin skin skin skin skin skin skin skin skin skin skin skin skin skin skin skin skin skin skin skin skin skin skin skin wax
  Home -> Shed takes off net
  Home -> Tip adds wax
  Shed -> Home takes off wax
  Shed -> Shed takes off skin
  Tip -> Tip adds net
  """

test "a loaded puzzle is played by its own names" with scenarios {
  Sitting { arguments: "--load pie.txt", files: [("pie.txt", "{pie}\n")] }.play("""
    {pie_page}

    > hint
    Hint: go to Marsh. The shortest delivery from here takes 3 crossings.

    > mars mar
    "mar" could be Market or Marsh. Type more of it.

    > ambry
    No country or command is called "ambry". Try "help".

    > m
    Borders go one way. The parcel is in Market, and its address is Mill.
      Ford    -> Ford    adds straw
              -> Mill    takes off straw
    * Market  -> Marsh   swaps tin for wax
      Marsh   -> Ford    takes off wax
      Mill    -> Market  waves it through

    > mars f f mi
    The border into Marsh swaps tin for wax.
        wax > straw > GIFT (2 layers)
    The border into Ford takes off wax.
        straw > GIFT (1 layer)
    The border into Ford adds straw.
        straw > straw > GIFT (2 layers)
    The border into Mill takes off straw.
        straw > GIFT (1 layer)
    This is the address, but nobody will sign for it while it's wrapped.
    From Mill, bound for Mill:
      Market  waves it through

    > hint
    Hint: no bare delivery exists from here, by any route.
    Type "undo 2" to go back to the last stop that had one.

    > undo 2
    Took back 2 crossings.
    The parcel is in Ford:
        straw > GIFT (1 layer)
    From Ford, bound for Mill:
      Ford  adds straw
      Mill  takes off straw

    > mill
    The border into Mill takes off straw.
        GIFT (bare)
    Delivered, bare, in 3 crossings! Nobody could do it in fewer.
    Type "next" for another parcel.

    > export
    {pie}
    """)
}

test "a carelessly written file is loaded as it was meant" with scenarios {
  files: List<(Text, Text)> = [
    (
      "My Socks, v2.txt",
      "# Two ways are equally short.\r\n\r\n  Port   ->  Zinc  ADDS  Foil\r\n"
        + "port -> deWitt adds FOIL\r\nTO: Portly\r\n"
        + "Zinc -> PORTLY takes off foil\r\nDEWITT -> portly Takes Off foil\r\n"
        + "Port -> Portugal adds moss\r\nTitle:  Socks -> Gran: #2 \r\nFrom: PORT",
    ),
  ]
  Sitting { files }.play("""
    {scarf_page}

    > LOAD  My Socks, v2.txt\u{20}
    == Loaded: Socks -> Gran: #2 ==
    It can be done in 2 crossings.

    Borders go one way. The parcel is in Port, and its address is Portly.
      deWitt  -> Portly    takes off Foil
    * Port    -> deWitt    adds Foil
              -> Portugal  adds moss
              -> Zinc      adds Foil
      Zinc    -> Portly    takes off Foil

    The parcel is in Port:
        GIFT (bare)
    From Port, bound for Portly:
      deWitt    adds Foil
      Portugal  adds moss
      Zinc      adds Foil

    > hint
    Hint: go to deWitt. The shortest delivery from here takes 2 crossings.

    > por
    "por" could be Port or Portly or Portugal. Type more of it.

    > z port
    The border into Zinc adds Foil.
        Foil > GIFT (1 layer)
    No border leads from Zinc to Port.
    From Zinc, bound for Portly:
      Portly  takes off Foil

    > export
    title: Socks -> Gran: #2
    from: Port
    to: Portly
    deWitt -> Portly takes off Foil
    Port -> deWitt adds Foil
    Port -> Portugal adds moss
    Port -> Zinc adds Foil
    Zinc -> Portly takes off Foil

    > restart
    Returned to sender.
    The parcel is in Port:
        GIFT (bare)
    From Port, bound for Portly:
      deWitt    adds Foil
      Portugal  adds moss
      Zinc      adds Foil

    > portu
    The border into Portugal adds moss.
        moss > GIFT (1 layer)
    No border leads out of Portugal. Try "undo".

    > hint
    Hint: no bare delivery exists from here, by any route.
    Type "undo 1" to go back to the last stop that had one.

    > undo
    Took back 1 crossing.
    The parcel is in Port:
        GIFT (bare)
    From Port, bound for Portly:
      deWitt    adds Foil
      Portugal  adds moss
      Zinc      adds Foil

    > d portl
    The border into deWitt adds Foil.
        Foil > GIFT (1 layer)
    The border into Portly takes off Foil.
        GIFT (bare)
    Delivered, bare, in 2 crossings! Nobody could do it in fewer.
    Type "next" for another parcel.

    > play 1
    {scarf_page}

    > b
    The border into Bobbin adds oilcloth.
        oilcloth > GIFT (1 layer)
    From Bobbin, bound for Doily:
      Cruet  waves it through
      Doily  waves it through
    """)
}

test "a file may have more layers than a stop shows" with scenarios {
  Sitting { arguments: "--load onion.txt", files: [("onion.txt", "{onion}\n")] }.play("""
    == Loaded: An Onion ==
    It can be done in 30 crossings.

    Borders go one way. The parcel is in Home, and its address is Home.
    * Home  -> Shed  takes off net
            -> Tip   adds wax
      Shed  -> Home  takes off wax
            -> Shed  takes off skin
      Tip   -> Tip   adds net

    The parcel is in Home:
        net > skin > skin > skin > skin > skin > skin > skin > skin > skin >
        skin > skin > skin > skin > skin > skin > skin > skin > skin > skin >
        skin > skin > skin > skin > ...6 more... > GIFT (30 layers)
    From Home, bound for Home:
      Shed  takes off net
      Tip   adds wax

    > layers
        net > skin > skin > skin > skin > skin > skin > skin > skin > skin >
        skin > skin > skin > skin > skin > skin > skin > skin > skin > skin >
        skin > skin > skin > skin > skin > skin > skin > skin > skin > wax >
        GIFT (30 layers)

    > t t
    The border into Tip adds wax.
        wax > net > skin > skin > skin > skin > skin > skin > skin > skin > skin >
        skin > skin > skin > skin > skin > skin > skin > skin > skin > skin >
        skin > skin > skin > ...7 more... > GIFT (31 layers)
    The border into Tip adds net.
        net > wax > net > skin > skin > skin > skin > skin > skin > skin > skin >
        skin > skin > skin > skin > skin > skin > skin > skin > skin > skin >
        skin > skin > skin > ...8 more... > GIFT (32 layers)
    From Tip, bound for Home:
      Tip  adds net

    > hint
    Hint: no bare delivery exists from here, by any route.
    Type "undo 2" to go back to the last stop that had one.

    > undo 2
    Took back 2 crossings.
    The parcel is in Home:
        net > skin > skin > skin > skin > skin > skin > skin > skin > skin >
        skin > skin > skin > skin > skin > skin > skin > skin > skin > skin >
        skin > skin > skin > skin > ...6 more... > GIFT (30 layers)
    From Home, bound for Home:
      Shed  takes off net
      Tip   adds wax

    > s s
    The border into Shed takes off net.
        skin > skin > skin > skin > skin > skin > skin > skin > skin > skin >
        skin > skin > skin > skin > skin > skin > skin > skin > skin > skin >
        skin > skin > skin > skin > ...5 more... > GIFT (29 layers)
    The border into Shed takes off skin.
        skin > skin > skin > skin > skin > skin > skin > skin > skin > skin >
        skin > skin > skin > skin > skin > skin > skin > skin > skin > skin >
        skin > skin > skin > skin > ...4 more... > GIFT (28 layers)
    From Shed, bound for Home:
      Home  takes off wax   (would refuse it)
      Shed  takes off skin

    > hint
    Hint: go to Shed. The shortest delivery from here takes 28 crossings.

    > ho
    Refused! The border into Home admits only wax, and sees skin.
    From Shed, bound for Home:
      Home  takes off wax   (would refuse it)
      Shed  takes off skin

    > export
    {onion}
    """)
}

test "ten countries and four wrappers are the most" with scenarios {
  files: List<(Text, Text)> = [
    ("wood.txt", "{wood}\n"),
    ("eleven.txt", "{wood}\nJuniper -> Larch waves it through\n"),
    ("five.txt", "{wood}\nJuniper -> Ash swaps bark for resin\n"),
  ]
  Sitting { arguments: "--load wood.txt", files }.play("""
    == Loaded: The Wood ==
    It can be done in 9 crossings.

    Borders go one way. The parcel is in Ash, and its address is Juniper.
    * Ash      -> Birch    adds bark
      Birch    -> Cedar    adds sap
      Cedar    -> Dogwood  adds moss
      Dogwood  -> Elm      adds leaf
      Elm      -> Fir      waves it through
      Fir      -> Gum      takes off leaf
      Gum      -> Holly    takes off moss
      Holly    -> Ivy      takes off sap
      Ivy      -> Juniper  takes off bark

    The parcel is in Ash:
        GIFT (bare)
    From Ash, bound for Juniper:
      Birch  adds bark

    > load eleven.txt
    Can't load eleven.txt: line 13: more than 10 countries.

    > load five.txt
    Can't load five.txt: line 13: more than 4 wrappers.

    > b c d e f g h
    "h" is a command. Start a new line for it.

    > b c d e f g ho i j
    The border into Birch adds bark.
        bark > GIFT (1 layer)
    The border into Cedar adds sap.
        sap > bark > GIFT (2 layers)
    The border into Dogwood adds moss.
        moss > sap > bark > GIFT (3 layers)
    The border into Elm adds leaf.
        leaf > moss > sap > bark > GIFT (4 layers)
    The border into Fir waves it through.
        leaf > moss > sap > bark > GIFT (4 layers)
    The border into Gum takes off leaf.
        moss > sap > bark > GIFT (3 layers)
    The border into Holly takes off moss.
        sap > bark > GIFT (2 layers)
    The border into Ivy takes off sap.
        bark > GIFT (1 layer)
    The border into Juniper takes off bark.
        GIFT (bare)
    Delivered, bare, in 9 crossings! Nobody could do it in fewer.
    Type "next" for another parcel.
    """)
}

test "a refused load says why, and the trip goes on" with scenarios {
  files: List<(Text, Text)> = [
    ("pie.txt", "{pie}\n"),
    ("twice.txt", "# A second try\n\n{pie}\nford -> MILL waves it through\nto: Ford\n"),
    ("titles.txt", "{pie}\ntitle: Again\n"),
    ("help.txt", "{pie}\nMill -> Help adds tin\n"),
    ("lost.txt", "title: Lost\nAsh -> Elm waves it through\n"),
    ("done.txt", "title: Done\nfrom: Ash\nto: ash\nAsh -> Elm adds tin\n"),
    ("even.txt", "{odd_and_even}\n"),
  ]
  Sitting { arguments: "--load pie.txt", files }.play("""
    {pie_page}

    > marsh
    The border into Marsh swaps tin for wax.
        wax > straw > GIFT (2 layers)
    From Marsh, bound for Mill:
      Ford  takes off wax

    > load nowhere.txt
    Can't load nowhere.txt: it can't be read.

    > load twice.txt
    Can't load twice.txt: line 13: Ford -> Mill is given twice.

    > load titles.txt
    Can't load titles.txt: line 11: title is given twice.

    > load help.txt
    Can't load help.txt: line 11: Help is a command.

    > load lost.txt
    Can't load lost.txt: from is missing.

    > load done.txt
    Can't load done.txt: the gift is already delivered.

    > load even.txt
    Can't load even.txt: no bare delivery exists.

    > ford
    The border into Ford takes off wax.
        straw > GIFT (1 layer)
    From Ford, bound for Mill:
      Ford  adds straw
      Mill  takes off straw

    > undo 2
    Took back 2 crossings.
    The parcel is in Market:
        tin > straw > GIFT (2 layers)
    From Market, bound for Mill:
      Marsh  swaps tin for wax
    """)
}

test "a malformed line is refused for its leftmost fault" with scenarios {
  files: List<(Text, Text)> = [
    ("empty.txt", "# a try\n\ntitle:\n"),
    ("tab.txt", "title: A\nstory: one\ttwo\n"),
    ("name.txt", "title: A\nfrom: New York\n"),
    ("arrow.txt", "Ash->Elm adds tin\n"),
    ("verb.txt", "Ash -> Elm swaps tin to wax\n"),
    ("left.txt", "Help -> F0rd paints it\n"),
  ]
  Sitting { files }.play("""
    {scarf_page}

    > b
    The border into Bobbin adds oilcloth.
        oilcloth > GIFT (1 layer)
    From Bobbin, bound for Doily:
      Cruet  waves it through
      Doily  waves it through

    > load empty.txt
    Can't load empty.txt: line 3: the title is empty.

    > load tab.txt
    Can't load tab.txt: line 2: the story has a control character.

    > load name.txt
    Can't load name.txt: line 2: "New York" isn't a name of 1 to 20 letters, A to Z.

    > load arrow.txt
    Can't load arrow.txt: line 1: expected a line like "from: Ford" or "Ford -> Mill adds tin".

    > load verb.txt
    Can't load verb.txt: line 1: expected "adds tin", "takes off tin", "swaps tin for wax" or "waves it through".

    > load left.txt
    Can't load left.txt: line 1: Help is a command.

    > hint
    Hint: go to Cruet. The shortest delivery from here takes 2 crossings.
    """)
}
