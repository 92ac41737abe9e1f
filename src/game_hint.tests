import random
import system { FakeDisk }
import ./author { Plan }
import ./samples { errand }

with Fs, Disk, FileInfo, FileControl = FakeDisk.new()

test "typing what each hint says delivers every puzzle in par" {
  var game = started(each(1..=mailbag.puzzles.size))
  follow_hints(edit game)
}

test "typing what each hint says delivers a surprise in par" {
  var game = started(1)
  number = each(1, 42, Int.max_value())
  expect game.say("surprise {number}").starts_with("== Surprise {number}: ")
  follow_hints(edit game)
}

test "a hint says when no delivery is left, and how far back one was" {
  var game = started(2)
  _ = game.say("c a c a")  // Nothing can take off a second layer of burlap.
  expect game.say(each("hint", "hint 1", "hint 50")) == """
    Hint: no bare delivery exists from here, by any route.
    Type "undo 2" to go back to the last stop that had one.
    """
}

test "the undo that a hint suggests is just enough, after any walk" (seed: u32) {
  var rng = random.new(seed), game = started(rng.between(1, mailbag.puzzles.size))
  for _ in 0..rng.below(40) {
    (to, _) = rng.choice(game.trip.atlas.exits(game.trip.parcel.at)) else break
    _ = game.respond(:go([to]))
  }

  (_, some(advice)) = game.say("hint").cut_text("Type \"undo ") else return
  for _ in 0..(advice.cut('"').0.to_int() else panic("a count follows")) {
    expect game.say("hint").contains("no bare delivery")
    _ = game.say("undo")
  }

  expect game.say("hint").starts_with("Hint: go to")
}

test "a long hint spells out the countries that their initials wouldn't name" {
  var game = started(1)
  _ = game.load_text(errand)
  expect game.say("hint 2") == """
    Hint: the shortest delivery from here takes 2 crossings. Type this next:
        d portly
    """
}

// Typing a long hint has to do just what following that many plain hints does.
fn follow_long_hint(edit game: Game, length: Int) {
  before = game
  var stepwise = copy game
  [heading, line] =
    game.say("hint {length}").lines().map(text => copy text) else panic("a hint has two lines")
  expect game == before

  takes = game.say("hint").cut_text(" takes ").1 else panic("a delivery is left")
  expect heading == "Hint: the shortest delivery from here takes {takes} Type this next:"
  expect "{game.say("hint 50").lines()[1]} ".starts_with("{line} ")

  for _ in 0..length {
    (_, some(advice)) = stepwise.say("hint").cut_text("Hint: go to ") else break
    _ = stepwise.say(advice.cut('.').0)
  }

  expect not game.say(line).contains("The gift has arrived")
  expect game == stepwise
}

test "typing what each long hint says delivers every puzzle and surprise in par" {
  var game = started(1)
  _ = game.say("{each("play", "surprise")} {each(1..=mailbag.puzzles.size)}")
  length = each(1, 7, 50)
  while not game.trip.is_delivered() { follow_long_hint(edit game, length) }
  expect game.trip.length() == game.puzzle.par
}

test "a long hint can be typed in any loaded puzzle" (seed: u32) {
  var rng = random.new(seed), game = started(1)
  for _ in 0..5 {
    if game.load_text(Plan(edit rng).careless_text(edit rng)).starts_with("== Loaded") {
      follow_long_hint(edit game, rng.between(1, 8))
    }
  }
}
