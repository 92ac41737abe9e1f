import system { FakeDisk }
import ./samples { errand }

with Fs, Disk, FileInfo, FileControl = FakeDisk.new()

test "a loaded puzzle is introduced like any other, in the alphabet's order whatever the case" {
  var game = started(1)
  expect game.load_text(errand) == """
    == Loaded: An Errand ==
    It can be done in 2 crossings.

    Borders go one way. The parcel is in Port, and its address is Portly.
      deWitt  -> Portly  takes off wax
    * Port    -> deWitt  swaps tin for wax
              -> Zinc    swaps tin for wax
      Zinc    -> Portly  takes off wax

    The parcel is in Port:
        tin > GIFT (1 layer)
    From Port, bound for Portly:
      deWitt  swaps tin for wax
      Zinc    swaps tin for wax
    """
  expect game.say("hint").starts_with("Hint: go to deWitt.")
  follow_hints(edit game)
}

test "restart doesn't read a loaded puzzle again, and next leaves it for a surprise" {
  var game = started(1)
  _ = game.load_text(errand)
  before = game
  _ = game.say("z")
  Fs.files["mine.txt"] = []
  _ = game.say("restart")
  expect game == before
  expect game.say("next").starts_with("== Surprise ")
  expect game.say("play 1") == started(1).introduction()
}

test "a refused load says why, and leaves the game as it was" {
  var game = started(2)
  _ = game.say("c a c")
  before = game
  expect game.say("load No\u{1b}where") == "Can't load No\u{fffd}where: it can't be read."
  expect game.load_text("{errand}\nto: Zinc") == "Can't load mine.txt: line 9: to is given twice."
  expect game.load_text(errand.replace("layers: tin", "layers: wax"))
    == "Can't load mine.txt: no bare delivery exists."
  expect game == before
}

test "a file of over 50,000,000 bytes is too large whatever it holds, unless it can't be read" {
  var game = started(2)
  _ = game.say("c a c")
  before = game
  text = each(errand, "no puzzle") + "\n#"
  expect game.load_text(text + " ".repeat(50_000_001 - text.size))
    == "Can't load mine.txt: it's too large."
  Fs.denied.push("mine.txt")
  expect game.say("load mine.txt") == "Can't load mine.txt: it can't be read."
  expect game == before
}

test "the puzzle file that help shows can be loaded" {
  var game = started(1)
  example = game.say("help").split_text("\n\n").first_where(part => part.contains("title:"))
  expect game.load_text(example else "").starts_with("== Loaded: A Pie for the Miller ==")
}

test "export prints the puzzle as it began" {
  var game = started(4)
  _ = game.say("b c")
  expect game.say("export") == """
    title: A Cuckoo Clock for Cousin Bram
    story: The north hands out paper and the south collects it. Nobody lets you back north.
    from: Ambry
    to: Doily
    layers: paper paper
    Ambry -> Bobbin adds paper
    Ambry -> Doily waves it through
    Bobbin -> Cruet adds paper
    Cruet -> Ambry adds paper
    Doily -> Etui takes off paper
    Etui -> Fussmark takes off paper
    Fussmark -> Grommet takes off paper
    Grommet -> Doily takes off paper
    """
}

test "loading an export gives the same map, parcel and hints" {
  var original = started(1), loaded = started(1)
  number = each(1..=mailbag.puzzles.size)
  page = original.say("{each("play", "surprise")} {number}")
  expect loaded.load_text(original.say("export")).cut(':').1 == page.cut(':').1
  expect loaded.say("export") == original.say("export")
  while original.say("hint").strip_prefix("Hint: go to ") is some(advice) {
    expect loaded.say("hint") == "Hint: go to {advice}"
    expect loaded.say(advice.cut('.').0) == original.say(advice.cut('.').0)
  }
}

test "export writes just those lines to a new file, and never changes an old one" {
  var game = started(4)
  lines = game.say("export")
  _ = game.say("b c")
  before = game
  expect game.say("export My Clock") == "Wrote My Clock."
  expect started(1).export("My Clock") == "Can't export: My Clock already exists."
  expect game.say("export no/clock") == "Can't export: no/clock can't be written."
  Fs.free_bytes = 0
  expect game.say("export clock") == "Can't export: clock can't be written."
  expect Fs.files.keys() == ["My Clock"] and Fs.files["My Clock"] == "{lines}\n".bytes
  expect game == before
}
