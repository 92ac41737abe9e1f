// Whole sittings, word for word as the owner wrote them. main.tests plays them.
import ./samples { odd_and_even, pie }
import ./sittings/pages {
  clock_page, marmalade_page, pie_page, scarf_page, trombone_page, zed, zed_page,
}

// `printed` is what follows the banner, without the blank line at the end.
pub data Session { arguments: Text, files: List<(Text, Text)>, typed: Text, printed: Text }

const wood = """
  title: The Wood
  from: Ash
  to: Juniper
  Ash -> Birch adds bark
  Birch -> Cedar adds sap
  Cedar -> Dogwood adds moss
  Dogwood -> Elm adds leaf
  Elm -> Fir waves it through
  Fir -> Gum takes off leaf
  Gum -> Holly takes off moss
  Holly -> Ivy takes off sap
  Ivy -> Juniper takes off bark
  """

const onion = """
  title: An Onion
  from: Home
  to: Home
  layers: net skin skin skin skin skin skin skin skin skin skin skin skin skin skin skin skin skin skin skin skin skin skin skin skin skin skin skin skin wax
  Home -> Shed takes off net
  Home -> Tip adds wax
  Shed -> Home takes off wax
  Shed -> Shed takes off skin
  Tip -> Tip adds net
  """

pub fn all() -> List<Session> {
  [
    loaded_at_the_start(),
    carelessly_written(),
    refused_loads(),
    exported_and_loaded(),
    the_most_names(),
    deeply_wrapped(),
    shared_surprise(),
    russian_story(),
    wide_and_accented_stories(),
  ]
}

fn loaded_at_the_start() -> Session {
  Session {
    arguments: "--load pie.txt",
    files: [("pie.txt", "{pie}\n")],
    typed: "hint\nmars mar\nambry\nm\nmars f f mi\nhint\nundo 2\nmill\nexport\n",
    printed: """
      {pie_page}

      Hint: go to Marsh. The shortest delivery from here takes 3 crossings.

      "mar" could be Market or Marsh. Type more of it.

      No country or command is called "ambry". Try "help".

      Borders go one way. The parcel is in Market, and its address is Mill.
        Ford    -> Ford    adds straw
                -> Mill    takes off straw
      * Market  -> Marsh   swaps tin for wax
        Marsh   -> Ford    takes off wax
        Mill    -> Market  waves it through

      The border into Marsh swaps tin for wax.
          wax > straw > GIFT (2 layers)
      The border into Ford takes off wax.
          straw > GIFT (1 layer)
      The border into Ford adds straw.
          straw > straw > GIFT (2 layers)
      The border into Mill takes off straw.
          straw > GIFT (1 layer)
      This is the address, but nobody will sign for it while it's wrapped.
      From Mill, bound for Mill:
        Market  waves it through

      Hint: no bare delivery exists from here, by any route.
      Type "undo 2" to go back to the last stop that had one.

      Took back 2 crossings.
      The parcel is in Ford:
          straw > GIFT (1 layer)
      From Ford, bound for Mill:
        Ford  adds straw
        Mill  takes off straw

      The border into Mill takes off straw.
          GIFT (bare)
      Delivered, bare, in 3 crossings! Nobody could do it in fewer.
      Type "next" for another parcel.

      {pie}
      """,
  }
}

fn carelessly_written() -> Session {
  Session {
    arguments: "",
    files: [
      (
        "My Socks, v2.txt",
        "# Two ways are equally short.\r\n\r\n  Port   ->  Zinc  ADDS  Foil\r\n"
          + "port -> deWitt adds FOIL\r\nTO: Portly\r\n"
          + "Zinc -> PORTLY takes off foil\r\nDEWITT -> portly Takes Off foil\r\n"
          + "Port -> Portugal adds moss\r\nTitle:  Socks -> Gran: #2 \r\nFrom: PORT",
      ),
    ],
    typed: "LOAD  My Socks, v2.txt \nhint\npor\nz port\nexport\nrestart\nportu\nhint\nundo\nd portl\nplay 1\nb\n",
    printed: """
      {scarf_page}

      == Loaded: Socks -> Gran: #2 ==
      It can be done in 2 crossings.

      Borders go one way. The parcel is in Port, and its address is Portly.
        deWitt  -> Portly    takes off Foil
      * Port    -> deWitt    adds Foil
                -> Portugal  adds moss
                -> Zinc      adds Foil
        Zinc    -> Portly    takes off Foil

      The parcel is in Port:
          GIFT (bare)
      From Port, bound for Portly:
        deWitt    adds Foil
        Portugal  adds moss
        Zinc      adds Foil

      Hint: go to deWitt. The shortest delivery from here takes 2 crossings.

      "por" could be Port or Portly or Portugal. Type more of it.

      The border into Zinc adds Foil.
          Foil > GIFT (1 layer)
      No border leads from Zinc to Port.
      From Zinc, bound for Portly:
        Portly  takes off Foil

      title: Socks -> Gran: #2
      from: Port
      to: Portly
      deWitt -> Portly takes off Foil
      Port -> deWitt adds Foil
      Port -> Portugal adds moss
      Port -> Zinc adds Foil
      Zinc -> Portly takes off Foil

      Returned to sender.
      The parcel is in Port:
          GIFT (bare)
      From Port, bound for Portly:
        deWitt    adds Foil
        Portugal  adds moss
        Zinc      adds Foil

      The border into Portugal adds moss.
          moss > GIFT (1 layer)
      No border leads out of Portugal. Try "undo".

      Hint: no bare delivery exists from here, by any route.
      Type "undo 1" to go back to the last stop that had one.

      Took back 1 crossing.
      The parcel is in Port:
          GIFT (bare)
      From Port, bound for Portly:
        deWitt    adds Foil
        Portugal  adds moss
        Zinc      adds Foil

      The border into deWitt adds Foil.
          Foil > GIFT (1 layer)
      The border into Portly takes off Foil.
          GIFT (bare)
      Delivered, bare, in 2 crossings! Nobody could do it in fewer.
      Type "next" for another parcel.

      {scarf_page}

      The border into Bobbin adds oilcloth.
          oilcloth > GIFT (1 layer)
      From Bobbin, bound for Doily:
        Cruet  waves it through
        Doily  waves it through
      """,
  }
}

fn refused_loads() -> Session {
  Session {
    arguments: "--load pie.txt",
    files: [
      ("pie.txt", "{pie}\n"),
      ("twice.txt", "# A second try\n\n{pie}\nford -> MILL waves it through\nto: Ford\n"),
      ("titles.txt", "{pie}\ntitle: Again\n"),
      ("help.txt", "{pie}\nMill -> Help adds tin\n"),
      ("lost.txt", "title: Lost\nAsh -> Elm waves it through\n"),
      ("done.txt", "title: Done\nfrom: Ash\nto: ash\nAsh -> Elm adds tin\n"),
      ("even.txt", "{odd_and_even}\n"),
    ],
    typed: "marsh\nload nowhere.txt\nload twice.txt\nload titles.txt\nload help.txt\nload lost.txt\nload done.txt\nload even.txt\nford\nundo 2\n",
    printed: """
      {pie_page}

      The border into Marsh swaps tin for wax.
          wax > straw > GIFT (2 layers)
      From Marsh, bound for Mill:
        Ford  takes off wax

      Can't load nowhere.txt: it can't be read.

      Can't load twice.txt: line 13: Ford -> Mill is given twice.

      Can't load titles.txt: line 11: title is given twice.

      Can't load help.txt: line 11: Help is a command.

      Can't load lost.txt: from is missing.

      Can't load done.txt: the gift is already delivered.

      Can't load even.txt: no bare delivery exists.

      The border into Ford takes off wax.
          straw > GIFT (1 layer)
      From Ford, bound for Mill:
        Ford  adds straw
        Mill  takes off straw

      Took back 2 crossings.
      The parcel is in Market:
          tin > straw > GIFT (2 layers)
      From Market, bound for Mill:
        Marsh  swaps tin for wax
      """,
  }
}

fn exported_and_loaded() -> Session {
  Session {
    arguments: "4",
    files: [("pie.txt", "{pie}\n")],
    typed: "b c\nexport\nexport clock.txt\nexport clock.txt\nexport pie.txt\nexport nowhere/clock.txt\nhint\nload clock.txt\nhint\nw\nload pie.txt\n",
    printed: """
      == Puzzle 4: A Cuckoo Clock for Cousin Bram ==
      {clock_page}

      The border into Bobbin adds paper.
          paper > paper > paper > GIFT (3 layers)
      The border into Cruet adds paper.
          paper > paper > paper > paper > GIFT (4 layers)
      From Cruet, bound for Doily:
        Ambry  adds paper

      title: A Cuckoo Clock for Cousin Bram
      story: The north hands out paper and the south collects it. Nobody lets you back north.
      from: Ambry
      to: Doily
      layers: paper paper
      Ambry -> Bobbin adds paper
      Ambry -> Doily waves it through
      Bobbin -> Cruet adds paper
      Cruet -> Ambry adds paper
      Doily -> Etui takes off paper
      Etui -> Fussmark takes off paper
      Fussmark -> Grommet takes off paper
      Grommet -> Doily takes off paper

      Wrote clock.txt.

      Can't export: clock.txt already exists.

      Can't export: pie.txt already exists.

      Can't export: nowhere/clock.txt can't be written.

      Hint: go to Ambry. The shortest delivery from here takes 13 crossings.

      == Loaded: A Cuckoo Clock for Cousin Bram ==
      {clock_page}

      Hint: go to Bobbin. The shortest delivery from here takes 15 crossings.

      No country or command is called "w". Try "help".

      {pie_page}
      """,
  }
}

fn the_most_names() -> Session {
  Session {
    arguments: "--load wood.txt",
    files: [
      ("wood.txt", "{wood}\n"),
      ("eleven.txt", "{wood}\nJuniper -> Larch waves it through\n"),
      ("five.txt", "{wood}\nJuniper -> Ash swaps bark for resin\n"),
    ],
    typed: "load eleven.txt\nload five.txt\nb c d e f g h\nb c d e f g ho i j\n",
    printed: """
      == Loaded: The Wood ==
      It can be done in 9 crossings.

      Borders go one way. The parcel is in Ash, and its address is Juniper.
      * Ash      -> Birch    adds bark
        Birch    -> Cedar    adds sap
        Cedar    -> Dogwood  adds moss
        Dogwood  -> Elm      adds leaf
        Elm      -> Fir      waves it through
        Fir      -> Gum      takes off leaf
        Gum      -> Holly    takes off moss
        Holly    -> Ivy      takes off sap
        Ivy      -> Juniper  takes off bark

      The parcel is in Ash:
          GIFT (bare)
      From Ash, bound for Juniper:
        Birch  adds bark

      Can't load eleven.txt: line 13: more than 10 countries.

      Can't load five.txt: line 13: more than 4 wrappers.

      "h" is a command. Start a new line for it.

      The border into Birch adds bark.
          bark > GIFT (1 layer)
      The border into Cedar adds sap.
          sap > bark > GIFT (2 layers)
      The border into Dogwood adds moss.
          moss > sap > bark > GIFT (3 layers)
      The border into Elm adds leaf.
          leaf > moss > sap > bark > GIFT (4 layers)
      The border into Fir waves it through.
          leaf > moss > sap > bark > GIFT (4 layers)
      The border into Gum takes off leaf.
          moss > sap > bark > GIFT (3 layers)
      The border into Holly takes off moss.
          sap > bark > GIFT (2 layers)
      The border into Ivy takes off sap.
          bark > GIFT (1 layer)
      The border into Juniper takes off bark.
          GIFT (bare)
      Delivered, bare, in 9 crossings! Nobody could do it in fewer.
      Type "next" for another parcel.
      """,
  }
}

fn deeply_wrapped() -> Session {
  Session {
    arguments: "--load onion.txt",
    files: [("onion.txt", "{onion}\n")],
    typed: "layers\nt t\nhint\nundo 2\ns s\nhint\nho\nexport\n",
    printed: """
      == Loaded: An Onion ==
      It can be done in 30 crossings.

      Borders go one way. The parcel is in Home, and its address is Home.
      * Home  -> Shed  takes off net
              -> Tip   adds wax
        Shed  -> Home  takes off wax
              -> Shed  takes off skin
        Tip   -> Tip   adds net

      The parcel is in Home:
          net > skin > skin > skin > skin > skin > skin > skin > skin > skin >
          skin > skin > skin > skin > skin > skin > skin > skin > skin > skin >
          skin > skin > skin > skin > ...6 more... > GIFT (30 layers)
      From Home, bound for Home:
        Shed  takes off net
        Tip   adds wax

          net > skin > skin > skin > skin > skin > skin > skin > skin > skin >
          skin > skin > skin > skin > skin > skin > skin > skin > skin > skin >
          skin > skin > skin > skin > skin > skin > skin > skin > skin > wax >
          GIFT (30 layers)

      The border into Tip adds wax.
          wax > net > skin > skin > skin > skin > skin > skin > skin > skin > skin >
          skin > skin > skin > skin > skin > skin > skin > skin > skin > skin >
          skin > skin > skin > ...7 more... > GIFT (31 layers)
      The border into Tip adds net.
          net > wax > net > skin > skin > skin > skin > skin > skin > skin > skin >
          skin > skin > skin > skin > skin > skin > skin > skin > skin > skin >
          skin > skin > skin > ...8 more... > GIFT (32 layers)
      From Tip, bound for Home:
        Tip  adds net

      Hint: no bare delivery exists from here, by any route.
      Type "undo 2" to go back to the last stop that had one.

      Took back 2 crossings.
      The parcel is in Home:
          net > skin > skin > skin > skin > skin > skin > skin > skin > skin >
          skin > skin > skin > skin > skin > skin > skin > skin > skin > skin >
          skin > skin > skin > skin > ...6 more... > GIFT (30 layers)
      From Home, bound for Home:
        Shed  takes off net
        Tip   adds wax

      The border into Shed takes off net.
          skin > skin > skin > skin > skin > skin > skin > skin > skin > skin >
          skin > skin > skin > skin > skin > skin > skin > skin > skin > skin >
          skin > skin > skin > skin > ...5 more... > GIFT (29 layers)
      The border into Shed takes off skin.
          skin > skin > skin > skin > skin > skin > skin > skin > skin > skin >
          skin > skin > skin > skin > skin > skin > skin > skin > skin > skin >
          skin > skin > skin > skin > ...4 more... > GIFT (28 layers)
      From Shed, bound for Home:
        Home  takes off wax   (would refuse it)
        Shed  takes off skin

      Hint: go to Shed. The shortest delivery from here takes 28 crossings.

      Refused! The border into Home admits only wax, and sees skin.
      From Shed, bound for Home:
        Home  takes off wax   (would refuse it)
        Shed  takes off skin

      {onion}
      """,
  }
}

fn shared_surprise() -> Session {
  Session {
    arguments: "",
    files: [],
    typed: "surprise 42\nf\nexport trombone.txt\nload trombone.txt\nhint\nexport\n",
    printed: """
      {scarf_page}

      == Surprise 42: A Trombone for Uncle Osric ==
      {trombone_page}

      The border into Fussmark adds burlap.
          burlap > GIFT (1 layer)
      From Fussmark, bound for Etui:
        Etui    waves it through
        Wimple  takes off felt    (would refuse it)

      Wrote trombone.txt.

      == Loaded: A Trombone for Uncle Osric ==
      {trombone_page}

      Hint: go to Fussmark. The shortest delivery from here takes 15 crossings.

      title: A Trombone for Uncle Osric
      story: The borders were redrawn overnight, and nobody has posted anything since.
      from: Wimple
      to: Etui
      Bobbin -> Cruet takes off burlap
      Bobbin -> Fussmark adds oilcloth
      Cruet -> Fussmark waves it through
      Cruet -> Tizzy takes off oilcloth
      Etui -> Cruet adds oilcloth
      Etui -> Wimple swaps burlap for felt
      Fussmark -> Etui waves it through
      Fussmark -> Wimple takes off felt
      Kerfuffle -> Bobbin takes off oilcloth
      Kerfuffle -> Wimple takes off oilcloth
      Tizzy -> Fussmark takes off felt
      Tizzy -> Kerfuffle takes off oilcloth
      Wimple -> Cruet takes off oilcloth
      Wimple -> Fussmark adds burlap
      """,
  }
}

fn russian_story() -> Session {
  Session {
    arguments: "--load ru.txt",
    files: [
      ("ru.txt", "title: Пирог\nstory:{" Мельник ждёт пирог, а брод глубок.".repeat(6)}\n{zed}\n"),
    ],
    typed: "export\n",
    printed: """
      == Loaded: Пирог ==
      Мельник ждёт пирог, а брод глубок. Мельник ждёт пирог, а брод глубок. Мельник
      ждёт пирог, а брод глубок. Мельник ждёт пирог, а брод глубок. Мельник ждёт
      пирог, а брод глубок. Мельник ждёт пирог, а брод глубок.
      {zed_page}

      title: Пирог
      story:{" Мельник ждёт пирог, а брод глубок.".repeat(6)}
      {zed}
      """,
  }
}

fn wide_and_accented_stories() -> Session {
  Session {
    arguments: "--load zh.txt",
    files: [
      (
        "zh.txt",
        "title: 派\nstory:{" 磨坊主在等他的派，".repeat(5)} {"而河水很深。".repeat(8)} 好。\n{zed}\n",
      ),
      (
        "fr.txt",
        "title: Thé\nstory: {"cafe\u{301} ".repeat(15)}thé x{" été".repeat(19)} où est\n{zed}\n",
      ),
    ],
    typed: "load fr.txt\n",
    printed: """
      == Loaded: 派 ==
      磨坊主在等他的派， 磨坊主在等他的派， 磨坊主在等他的派， 磨坊主在等他的派，
      磨坊主在等他的派，
      {"而河水很深。".repeat(8)}
      好。
      {zed_page}

      == Loaded: Thé ==
      {"cafe\u{301} ".repeat(15)}thé
      x{" été".repeat(19)}
      où est
      {zed_page}
      """,
  }
}
