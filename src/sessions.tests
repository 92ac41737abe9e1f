// Whole sittings, word for word as the owner wrote them. main.tests plays them.
import ./samples { odd_and_even, pie }
import ./sittings/pages {
  clock_page, marmalade_page, pie_page, scarf_page, trombone_page, zed, zed_page,
}

// `printed` is what follows the banner, without the blank line at the end.
pub data Session { arguments: Text, files: List<(Text, Text)>, typed: Text, printed: Text }

pub fn all() -> List<Session> {
  [exported_and_loaded(), shared_surprise(), russian_story(), wide_and_accented_stories()]
}

fn exported_and_loaded() -> Session {
  Session {
    arguments: "4",
    files: [("pie.txt", "{pie}\n")],
    typed: "b c\nexport\nexport clock.txt\nexport clock.txt\nexport pie.txt\nexport nowhere/clock.txt\nhint\nload clock.txt\nhint\nw\nload pie.txt\n",
    printed: """
      == Puzzle 4: A Cuckoo Clock for Cousin Bram ==
      {clock_page}

      The border into Bobbin adds paper.
          paper > paper > paper > GIFT (3 layers)
      The border into Cruet adds paper.
          paper > paper > paper > paper > GIFT (4 layers)
      From Cruet, bound for Doily:
        Ambry  adds paper

      title: A Cuckoo Clock for Cousin Bram
      story: The north hands out paper and the south collects it. Nobody lets you back north.
      from: Ambry
      to: Doily
      layers: paper paper
      Ambry -> Bobbin adds paper
      Ambry -> Doily waves it through
      Bobbin -> Cruet adds paper
      Cruet -> Ambry adds paper
      Doily -> Etui takes off paper
      Etui -> Fussmark takes off paper
      Fussmark -> Grommet takes off paper
      Grommet -> Doily takes off paper

      Wrote clock.txt.

      Can't export: clock.txt already exists.

      Can't export: pie.txt already exists.

      Can't export: nowhere/clock.txt can't be written.

      Hint: go to Ambry. The shortest delivery from here takes 13 crossings.

      == Loaded: A Cuckoo Clock for Cousin Bram ==
      {clock_page}

      Hint: go to Bobbin. The shortest delivery from here takes 15 crossings.

      No country or command is called "w". Try "help".

      {pie_page}
      """,
  }
}

fn shared_surprise() -> Session {
  Session {
    arguments: "",
    files: [],
    typed: "surprise 42\nf\nexport trombone.txt\nload trombone.txt\nhint\nexport\n",
    printed: """
      {scarf_page}

      == Surprise 42: A Trombone for Uncle Osric ==
      {trombone_page}

      The border into Fussmark adds burlap.
          burlap > GIFT (1 layer)
      From Fussmark, bound for Etui:
        Etui    waves it through
        Wimple  takes off felt    (would refuse it)

      Wrote trombone.txt.

      == Loaded: A Trombone for Uncle Osric ==
      {trombone_page}

      Hint: go to Fussmark. The shortest delivery from here takes 15 crossings.

      title: A Trombone for Uncle Osric
      story: The borders were redrawn overnight, and nobody has posted anything since.
      from: Wimple
      to: Etui
      Bobbin -> Cruet takes off burlap
      Bobbin -> Fussmark adds oilcloth
      Cruet -> Fussmark waves it through
      Cruet -> Tizzy takes off oilcloth
      Etui -> Cruet adds oilcloth
      Etui -> Wimple swaps burlap for felt
      Fussmark -> Etui waves it through
      Fussmark -> Wimple takes off felt
      Kerfuffle -> Bobbin takes off oilcloth
      Kerfuffle -> Wimple takes off oilcloth
      Tizzy -> Fussmark takes off felt
      Tizzy -> Kerfuffle takes off oilcloth
      Wimple -> Cruet takes off oilcloth
      Wimple -> Fussmark adds burlap
      """,
  }
}

fn russian_story() -> Session {
  Session {
    arguments: "--load ru.txt",
    files: [
      ("ru.txt", "title: Пирог\nstory:{" Мельник ждёт пирог, а брод глубок.".repeat(6)}\n{zed}\n"),
    ],
    typed: "export\n",
    printed: """
      == Loaded: Пирог ==
      Мельник ждёт пирог, а брод глубок. Мельник ждёт пирог, а брод глубок. Мельник
      ждёт пирог, а брод глубок. Мельник ждёт пирог, а брод глубок. Мельник ждёт
      пирог, а брод глубок. Мельник ждёт пирог, а брод глубок.
      {zed_page}

      title: Пирог
      story:{" Мельник ждёт пирог, а брод глубок.".repeat(6)}
      {zed}
      """,
  }
}

fn wide_and_accented_stories() -> Session {
  Session {
    arguments: "--load zh.txt",
    files: [
      (
        "zh.txt",
        "title: 派\nstory:{" 磨坊主在等他的派，".repeat(5)} {"而河水很深。".repeat(8)} 好。\n{zed}\n",
      ),
      (
        "fr.txt",
        "title: Thé\nstory: {"cafe\u{301} ".repeat(15)}thé x{" été".repeat(19)} où est\n{zed}\n",
      ),
    ],
    typed: "load fr.txt\n",
    printed: """
      == Loaded: 派 ==
      磨坊主在等他的派， 磨坊主在等他的派， 磨坊主在等他的派， 磨坊主在等他的派，
      磨坊主在等他的派，
      {"而河水很深。".repeat(8)}
      好。
      {zed_page}

      == Loaded: Thé ==
      {"cafe\u{301} ".repeat(15)}thé
      x{" été".repeat(19)}
      où est
      {zed_page}
      """,
  }
}
