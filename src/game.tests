import random
import system { FakeDisk }
import ./atlas { all_countries }
import ./author { Plan }
import ./command { complaint }
import ./player { Player, squeezed }
import ./samples { errand }

with Fs, Disk, FileInfo, FileControl = FakeDisk.new()

fn started(number: Int) -> Game { Game.numbered(number) else panic("there's such a puzzle") }

fn Game.say(edit self, line: Str) -> Text { @respond(command.parse(line, @trip.atlas.legend)) }

test "each stop on a route shows its layers, and a wrapped arrival doesn't count" {
  var game = started(1)
  expect game.say("b d") == """
    The border into Bobbin adds oilcloth.
        oilcloth > GIFT (1 layer)
    The border into Doily waves it through.
        oilcloth > GIFT (1 layer)
    This is the address, but nobody will sign for it while it's wrapped.
    From Doily, bound for Doily:
      Bobbin  waves it through
    """
  expect game.say("b c d").contains("Delivered, bare, in 5 crossings! It can be done in 3.")
  expect game.say("b").starts_with("The gift has arrived, and is staying in Doily.")
  expect game.say(each("hint", "hint 1", "hint 50")) == "The gift has already been delivered."
}

test "a route stops at the first refusal" {
  var game = started(2)
  expect game.say("c d a").contains("""
    Refused! The border into Doily admits only felt, and sees burlap.
    The rest of that route is called off.
    From Cruet
    """)
  expect game.say("e").starts_with("No border leads from Cruet to Etui.\nFrom Cruet")
  expect game.trip.length() == 1
  _ = game.say("play 3")
  expect game.say("d")
    .starts_with("Refused! The border into Doily admits only burlap, and sees a bare gift.")
}

fn follow_hints(edit game: Game) {
  for left in reverse 1..game.puzzle.par + 1 {
    hint = game.say("hint")
    expect hint.ends_with("takes {crossings(left)}.")
    reply = game.say(hint.trim_prefix("Hint: go to ").cut('.').0)
    expect reply.contains("Nobody could do it in fewer.") == (left == 1)
  }
}

test "undo and restart" {
  var game = started(4)
  start = game.say("look")
  expect game.say("undo") == "There's nothing to undo."
  _ = game.say("b c a")
  expect game.say("undo 4") == "The parcel has made only 3 crossings."
  expect game.say("undo 3") == "Took back 3 crossings.\n{start}"
  _ = game.say("d e")
  expect game.say("restart") == "Returned to sender.\n{start}"
  expect game.trip.length() == 0
}

test "a deep parcel is summed up at a stop, and listed whole on request" {
  var game = started(4)
  _ = game.say("b c a ".repeat(10))
  expect game.say("look").contains("paper > ...8 more... >\n    GIFT (32 layers)")
  expect game.say("layers").count("paper") == 32
}

test "choosing a puzzle" {
  var game = started(1)
  expect game.say("list").lines().size == 8
  expect squeezed(game.say("list").lines()[1]) == "2 Marmalade for the Twins 6 crossings"
  expect game.say("help").contains("undo, u [N]") and game.say("help").contains("hint, h N")
  expect game.say("next").starts_with("== Puzzle 2: Marmalade")
  expect game.say("play 9") == "The puzzles go from 1 to 8. Try \"list\"."
  expect game.source == :numbered(2)
}

test "after the last puzzle come surprises" {
  var game = started(mailbag.puzzles.size)
  expect game.say("next").starts_with("== Surprise ")
  expect game.say("next").starts_with("== Surprise ")
}

test "random surprises vary, and each comes back by the number in its heading" {
  var game = started(mailbag.puzzles.size), numbers = Set<Text>()
  request = each("surprise", "next")
  for _ in 0..3 {
    page = game.say(request)
    number = page.trim_prefix("== Surprise ").cut(':').0
    expect game.say("surprise {number}") == page
    numbers.add(number)
  }

  expect numbers.size > 1
}

test "questions and refused commands leave a trip as it was" {
  var game = started(2)
  _ = game.say("c a c")
  before = game
  _ = game.say(
    each(
      "hint",
      "hint 1",
      "hint 50",
      "look",
      "layers",
      "map",
      "list",
      "export",
      "help",
      "undo 4",
      "play 9",
      "d a",
    )
  )
  expect game == before
}

test "layers lists them from the outside in, as they are now" {
  var game = started(3)
  _ = game.say("c a b a")
  expect game.say("layers") == "    burlap > oilcloth > felt > GIFT (3 layers)"
}

test "the map marks where the parcel is now" {
  var game = started(1)
  _ = game.say("b c")
  expect game.say("map") == """
    Borders go one way. The parcel is in Cruet, and its address is Doily.
      Ambry   -> Bobbin  adds oilcloth
      Bobbin  -> Cruet   waves it through
              -> Doily   waves it through
    * Cruet   -> Doily   takes off oilcloth
      Doily   -> Bobbin  waves it through
    """
}

fn Game.load_text(edit self, text: Str) -> Text {
  Fs.files["mine.txt"] = copy text.bytes
  @say("load mine.txt")
}

test "the example for go is a loaded puzzle's first country, and otherwise Bobbin" {
  var game = started(1)
  built_in = game.say("export")
  _ = game.load_text(errand)
  expect complaint("go", game.trip.atlas.legend) == `Go where? Name a country, as in "go deWitt".`
  _ = game.load_text(built_in)
  expect complaint("go", game.trip.atlas.legend) == `Go where? Name a country, as in "go Ambry".`
  _ = game.say(each("play 1", "next"))
  expect complaint("go", game.trip.atlas.legend) == `Go where? Name a country, as in "go Bobbin".`
}

test "every example that a complaint gives can be typed, in any puzzle" (seed: u32) {
  var rng = random.new(seed), game = started(rng.between(1, mailbag.puzzles.size))
  for _ in 0..5 {
    for line in ["go", "hint x", "undo x", "play", "surprise x", "load", "atlantis"] {
      reason = complaint(line, game.trip.atlas.legend) else panic("it can't be read")
      example = reason.split('"').list().reversed()[1]
      expect complaint(example, game.trip.atlas.legend) is none
    }

    _ = game.load_text(Plan(edit rng).careless_text(edit rng))
  }
}

// Its parcel has that many layers, and one comes off at each crossing from Ash to Ash.
fn Game.load_onion(edit self, layers: Size) -> Text {
  @load_text("""
    title: An Onion
    from: Ash
    to: Ash
    layers: {"skin ".repeat(layers)}
    Ash -> Ash takes off skin
    Ash -> Elm waves it through
    Elm -> Ash waves it through
    """)
}

test "a long delivery's counts have commas, and can be typed back" {
  var game = started(1)
  _ = game.load_onion(1201)
  expect game.say("e a " + "a ".repeat(1201))
    .contains("Delivered, bare, in 1,203 crossings! It can be done in 1,201.\n")
  expect game.say("undo 1,000").starts_with("Took back 1,000 crossings.\n")
}

test "every count in a long game has its commas" (seed: u32) {
  var rng = random.new(seed), game = started(1)
  layers = rng.between(1030, 1200)
  var replies = game.load_onion(layers)
  for line in [
    "hint",
    "hint 5",
    "layers",
    "e a ".repeat(rng.between(1, 9)),
    "a ".repeat(layers),
    "look",
    "undo 9999",
    "undo {layers}",
    "restart",
  ] {
    replies.add(" {game.say(line)}")
  }

  for word in replies.words() {
    numeral = word.trim_chars(ascii_set(".,!("))
    if numeral.replace(",", "").to_int() is some(count) { expect numeral == count.with_commas() }
  }
}

test "a surprise's heading and the undo that a hint suggests have no commas" {
  var game = started(2)
  _ = game.say("c a ".repeat(501))
  expect game.say("hint").contains("Type \"undo 1000\" to go back")
  expect game.say("surprise 1,000").starts_with("== Surprise 1000: ")
}

// Picks a few crossings, mostly along borders. Some will be refused.
fn any_route(edit rng: random.Rng, game: Game) -> List<Text> {
  var at = game.trip.parcel.at, route = List<Text>()
  for _ in 0..rng.between(1, 6) {
    exits = game.trip.atlas.exits(at)
    at = if exits.is_empty() or rng.below(12) == 0 {
      all_countries[rng.below(all_countries.size)]
    } else {
      exits[rng.below(exits.size)].0
    }

    route.push(game.trip.atlas.legend.country_name(at))
  }

  route
}

test "every reply is what a player with pencil and paper expects" (seed: u32) {
  var rng = random.new(seed), game = started(1)
  var player = Player(game.say("play {rng.between(1, mailbag.puzzles.size)}"))
  for _ in 0..40 {
    match rng.below(20) {
      0 => player.restart(game.say("restart"))
      1 => player.look(game.say("look"))
      2 => player.layers(game.say("layers"))
      3 => player.map(game.say("map"))
      4..=6 => {
        count = rng.between(1, 4)
        player.undo(count, game.say("undo {count}"))
      }
      7..=12 => if game.say("hint").strip_prefix("Hint: go to ") is some(advice) {
        to = advice.cut('.').0
        player.go([to], game.say(to))
      }
      else => {
        route = any_route(edit rng, game)
        player.go(route, game.say(route.join(" ")))
      }
    }
  }
}
