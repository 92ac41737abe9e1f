import random
import ./atlas { all_countries }
import ./player { Player }

test "each stop on a route shows its layers, and a wrapped arrival doesn't count" {
  var game = started(1)
  expect game.say("b d") == """
    The border into Bobbin adds oilcloth.
        oilcloth > GIFT (1 layer)
    The border into Doily waves it through.
        oilcloth > GIFT (1 layer)
    This is the address, but nobody will sign for it while it's wrapped.
    From Doily, bound for Doily:
      Bobbin  waves it through
    """
  expect game.say("b c d").contains("Delivered, bare, in 5 crossings! It can be done in 3.")
  expect game.say("b").starts_with("The gift has arrived, and is staying in Doily.")
  expect game.say(each("hint", "hint 1", "hint 50")) == "The gift has already been delivered."
}

test "a route stops at the first refusal" {
  var game = started(2)
  expect game.say("c d a").contains("""
    Refused! The border into Doily admits only felt, and sees burlap.
    The rest of that route is called off.
    From Cruet
    """)
  expect game.say("e").starts_with("No border leads from Cruet to Etui.\nFrom Cruet")
  expect game.trip.length() == 1
  _ = game.say("play 3")
  expect game.say("d")
    .starts_with("Refused! The border into Doily admits only burlap, and sees a bare gift.")
}

test "undo and restart" {
  var game = started(4)
  start = game.say("look")
  expect game.say("undo") == "There's nothing to undo."
  _ = game.say("b c a")
  expect game.say("undo 4") == "The parcel has made only 3 crossings."
  expect game.say("undo 3") == "Took back 3 crossings.\n{start}"
  _ = game.say("d e")
  expect game.say("restart") == "Returned to sender.\n{start}"
  expect game.trip.length() == 0
}

test "a deep parcel is summed up at a stop, and listed whole on request" {
  var game = started(4)
  _ = game.say("b c a ".repeat(10))
  expect game.say("look").contains("paper > ...8 more... >\n    GIFT (32 layers)")
  expect game.say("layers").count("paper") == 32
}

test "layers lists them from the outside in, as they are now" {
  var game = started(3)
  _ = game.say("c a b a")
  expect game.say("layers") == "    burlap > oilcloth > felt > GIFT (3 layers)"
}

test "the map marks where the parcel is now" {
  var game = started(1)
  _ = game.say("b c")
  expect game.say("map") == """
    Borders go one way. The parcel is in Cruet, and its address is Doily.
      Ambry   -> Bobbin  adds oilcloth
      Bobbin  -> Cruet   waves it through
              -> Doily   waves it through
    * Cruet   -> Doily   takes off oilcloth
      Doily   -> Bobbin  waves it through
    """
}

// Picks a few crossings, mostly along borders. Some will be refused.
fn any_route(edit rng: random.Rng, game: Game) -> List<Text> {
  var at = game.trip.parcel.at, route = List<Text>()
  for _ in 0..rng.between(1, 6) {
    exits = game.trip.atlas.exits(at)
    at = if exits.is_empty() or rng.below(12) == 0 {
      all_countries[rng.below(all_countries.size)]
    } else {
      exits[rng.below(exits.size)].0
    }

    route.push(game.trip.atlas.legend.country_name(at))
  }

  route
}

test "every reply is what a player with pencil and paper expects" (seed: u32) {
  var rng = random.new(seed), game = started(1)
  var player = Player(game.say("play {rng.between(1, mailbag.puzzles.size)}"))
  for _ in 0..40 {
    match rng.below(20) {
      0 => player.restart(game.say("restart"))
      1 => player.look(game.say("look"))
      2 => player.layers(game.say("layers"))
      3 => player.map(game.say("map"))
      4..=6 => {
        count = rng.between(1, 4)
        player.undo(count, game.say("undo {count}"))
      }
      7..=12 => if game.say("hint").strip_prefix("Hint: go to ") is some(advice) {
        to = advice.cut('.').0
        player.go([to], game.say(to))
      }
      else => {
        route = any_route(edit rng, game)
        player.go(route, game.say(route.join(" ")))
      }
    }
  }
}
