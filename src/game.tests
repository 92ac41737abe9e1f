// Tests that span several commands, and the helpers that the tests of the game's parts share.
import random
import system { FakeDisk }
import ./author { Plan }
import ./command { complaint }
import ./player { squeezed }
import ./samples { errand }

with Fs, Disk, FileInfo, FileControl = FakeDisk.new()

fn started(number: Int) -> Game { Game.numbered(number) else panic("there's such a puzzle") }

fn Game.say(edit self, line: Str) -> Text { @respond(command.parse(line, @trip.atlas.legend)) }

fn Game.load_text(edit self, text: Str) -> Text {
  Fs.files["mine.txt"] = copy text.bytes
  @say("load mine.txt")
}

fn follow_hints(edit game: Game) {
  for left in reverse 1..game.puzzle.par + 1 {
    hint = game.say("hint")
    expect hint.ends_with("takes {crossings(left)}.")
    reply = game.say(hint.trim_prefix("Hint: go to ").cut('.').0)
    expect reply.contains("Nobody could do it in fewer.") == (left == 1)
  }
}

test "choosing a puzzle" {
  var game = started(1)
  expect game.say("list").lines().size == 8
  expect squeezed(game.say("list").lines()[1]) == "2 Marmalade for the Twins 6 crossings"
  expect game.say("help").contains("undo, u [N]") and game.say("help").contains("hint, h N")
  expect game.say("next").starts_with("== Puzzle 2: Marmalade")
  expect game.say("play 9") == "The puzzles go from 1 to 8. Try \"list\"."
  expect game.source == :numbered(2)
}

test "after the last puzzle come surprises" {
  var game = started(mailbag.puzzles.size)
  expect game.say("next").starts_with("== Surprise ")
  expect game.say("next").starts_with("== Surprise ")
}

test "random surprises vary, and each comes back by the number in its heading" {
  var game = started(mailbag.puzzles.size), numbers = Set<Text>()
  request = each("surprise", "next")
  for _ in 0..3 {
    page = game.say(request)
    number = page.trim_prefix("== Surprise ").cut(':').0
    expect game.say("surprise {number}") == page
    numbers.add(number)
  }

  expect numbers.size > 1
}

test "questions and refused commands leave a trip as it was" {
  var game = started(2)
  _ = game.say("c a c")
  before = game
  _ = game.say(
    each(
      "hint",
      "hint 1",
      "hint 50",
      "look",
      "layers",
      "map",
      "list",
      "export",
      "help",
      "undo 4",
      "play 9",
      "d a",
    )
  )
  expect game == before
}

test "the example for go is a loaded puzzle's first country, and otherwise Bobbin" {
  var game = started(1)
  built_in = game.say("export")
  _ = game.load_text(errand)
  expect complaint("go", game.trip.atlas.legend) == `Go where? Name a country, as in "go deWitt".`
  _ = game.load_text(built_in)
  expect complaint("go", game.trip.atlas.legend) == `Go where? Name a country, as in "go Ambry".`
  _ = game.say(each("play 1", "next"))
  expect complaint("go", game.trip.atlas.legend) == `Go where? Name a country, as in "go Bobbin".`
}

test "every example that a complaint gives can be typed, in any puzzle" (seed: u32) {
  var rng = random.new(seed), game = started(rng.between(1, mailbag.puzzles.size))
  for _ in 0..5 {
    for line in ["go", "hint x", "undo x", "play", "surprise x", "load", "atlantis"] {
      reason = complaint(line, game.trip.atlas.legend) else panic("it can't be read")
      example = reason.split('"').list().reversed()[1]
      expect complaint(example, game.trip.atlas.legend) is none
    }

    _ = game.load_text(Plan(edit rng).careless_text(edit rng))
  }
}

// Its parcel has that many layers, and one comes off at each crossing from Ash to Ash.
fn Game.load_onion(edit self, layers: Size) -> Text {
  @load_text("""
    title: An Onion
    from: Ash
    to: Ash
    layers: {"skin ".repeat(layers)}
    Ash -> Ash takes off skin
    Ash -> Elm waves it through
    Elm -> Ash waves it through
    """)
}

test "a long delivery's counts have commas, and can be typed back" {
  var game = started(1)
  _ = game.load_onion(1201)
  expect game.say("e a " + "a ".repeat(1201))
    .contains("Delivered, bare, in 1,203 crossings! It can be done in 1,201.\n")
  expect game.say("undo 1,000").starts_with("Took back 1,000 crossings.\n")
}

test "every count in a long game has its commas" (seed: u32) {
  var rng = random.new(seed), game = started(1)
  layers = rng.between(1030, 1200)
  var replies = game.load_onion(layers)
  for line in [
    "hint",
    "hint 5",
    "layers",
    "e a ".repeat(rng.between(1, 9)),
    "a ".repeat(layers),
    "look",
    "undo 9999",
    "undo {layers}",
    "restart",
  ] {
    replies.add(" {game.say(line)}")
  }

  for word in replies.words() {
    numeral = word.trim_chars(ascii_set(".,!("))
    if numeral.replace(",", "").to_int() is some(count) { expect numeral == count.with_commas() }
  }
}

test "a surprise's heading and the undo that a hint suggests have no commas" {
  var game = started(2)
  _ = game.say("c a ".repeat(501))
  expect game.say("hint").contains("Type \"undo 1000\" to go back")
  expect game.say("surprise 1,000").starts_with("== Surprise 1000: ")
}
