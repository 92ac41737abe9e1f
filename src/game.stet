// A game in progress: takes the player's commands, and returns what to print.
//
// `Game.respond` says what each command promises. Starting a puzzle is answered here, and moves,
// hints and files each have a part.
part game_file, game_hint, game_hint_spec, game_proof, game_spec, game_trip

import printf
import ./atlas { Atlas, Country, Legend, Parcel, can_deliver }
import ./command { Command, HintLength, Positive }
import ./country_word
import ./guide { follows_hints, is_hinted, is_shortest }
import ./help
import ./mailbag
import ./puzzle { Puzzle }
import ./puzzle_file
import ./surprise
import ./trip { Crossing, Refusal, Trip, layers_after }
import ./view { drawing, ink, ink_of_all }

// Where a puzzle came from, which decides its heading and what comes next.
type Source = numbered(Positive) | surprise(Int) | loaded

pub type Game { source: Source, puzzle: Puzzle, pub readonly trip: Trip }
  // The hints are for the atlas that the parcel is on.
  claim @trip.atlas == @puzzle.guide.atlas

  // The trip began where the puzzle does, with the puzzle's layers.
  claim @trip.start == @puzzle.start

fn Game.new(source: Source, puzzle: Puzzle) -> Game {
  claim result.is_new(source, puzzle)

  Game { source, puzzle, trip: Trip(puzzle.guide.atlas, puzzle.start) }
}

// Returns none if no puzzle has that number.
pub fn Game.numbered(number: Int) -> Game? {
  claim (result is not none) == (1 <= number <= mailbag.puzzles.size)
  claim if result is some(game) { game.is_new_numbered(number) }

  if 1 <= number <= mailbag.puzzles.size {
    Game(:numbered(number), mailbag.puzzles[number - 1])
  } else {
    none
  }
}

pub fn Game.introduction(self) -> Text {
  claim shows(result, @trip)

  heading = match @source {
    :numbered(number) => "Puzzle {number}"
    :surprise(number) => "Surprise {number}"
    :loaded => "Loaded"
  }

  story = if @puzzle.story.is_empty() { "" } else { "{view.paragraph(@puzzle.story)}\n" }
  [
    "== {heading}: {@puzzle.title} ==",
    "{story}It can be done in {crossings(@puzzle.par)}.\n",
    view.map(@trip.atlas, @trip.parcel.at),
    "\n{@look()}",
  ].join("\n")
}

pub fn Game.respond(edit self, command: Command) -> Text {
  // Asking is free.
  claim if command is :hint(_) | :look | :layers | :map | :list | :export(_) | :help | :quit {
    self == old self
  }

  claim if command is :hint(length) { is_true_hint(result, @trip, length) }

  // A route is followed as far as its first refusal, and no further.
  claim if command is :go(route) { @has_followed(old self, route) }

  // Undo and restart give back the earlier parcel, and undoing too much changes nothing.
  claim if command is :undo(count) {
    stop = old @trip.length() - count
    if stop >= 0 { @is_back_at(old self, stop) } else { self == old self }
  }

  claim if command is :restart { @is_new(old @source, old @puzzle) }

  // The puzzle that's asked for starts from its beginning, and an unknown number changes nothing.
  claim if command is :play(number) {
    if 1 <= number <= mailbag.puzzles.size { @is_new_numbered(number) } else { self == old self }
  }

  claim if command is :surprise(chosen) {
    @source is :surprise(number)
      and (chosen is none or chosen == number)
      and @is_new(@source, surprise.puzzle(number))
  }

  claim if command is :next {
    if old @source is :numbered(number) and number < mailbag.puzzles.size {
      @is_new_numbered(number + 1)
    } else {
      @source is :surprise(number) and @is_new(@source, surprise.puzzle(number))
    }
  }

  // A load starts the puzzle that was read from that file, and a refused one changes nothing.
  claim if command is :load(file) {
    (any puzzle_file.load(named) returned puzzle {
      named == file and @is_new(:loaded, puzzle) and shows(result, @trip)
    }) or (puzzle_file.load never returned _ and self == old self)
  }

  // What's exported is the puzzle as it began, and a file is written only when that's asked for.
  claim if command is :export(none) { result == puzzle_file.encode(@puzzle) }
  claim before puzzle_file.save_new(file, puzzle) {
    command is :export(some(named)) and named == file and puzzle == old @puzzle
  }

  // A surprise that the game picks has a number that a player can type.
  claim if command is :next | :surprise(none) and @source is :surprise(number) {
    1 <= number <= 99_999
  }

  // What's drawn is the parcel that the game has. Whenever that changes, it's drawn again.
  claim if command is :layers {
    ink(result) == drawing(@trip.atlas.legend, @trip.parcel.layers, @trip.parcel.layers.size)
  }

  claim if command is :map { result == view.map(@trip.atlas, @trip.parcel.at) }
  claim if command is :go(_) { shows_stops(result, @trip, old @trip.length()) }
  claim if command is not :go(_) and self != old self { shows(result, @trip) }

  // These draw it even if the game was already just as they leave it.
  claim if command is :look | :restart | :next | :surprise(_) { shows(result, @trip) }
  claim if command is :play(number) and 1 <= number <= mailbag.puzzles.size { shows(result, @trip) }

  match command {
    :go(route) => @go(route)
    :hint(length) => @hint(length)
    :undo(count) => @undo(count)
    :restart => {
      @trip = Trip(@puzzle.guide.atlas, @puzzle.start)
      "Returned to sender.\n{@look()}"
    }
    :look => @look()
    :layers => view.layers(@trip.atlas.legend, @trip.parcel.layers, shown: @trip.parcel.layers.size)
    :map => view.map(@trip.atlas, @trip.parcel.at)
    :list => list()
    :play(number) => @play(number)
    :next => if @source is :numbered(number) and number < mailbag.puzzles.size {
      @play(number + 1)
    } else {
      @surprise(none)
    }
    :surprise(number) => @surprise(number)
    :load(file) => @load(file)
    :export(none) => puzzle_file.encode(@puzzle)
    :export(some(file)) => @export(file)
    :help => help.page
    :quit => "The post office is closed. Goodbye!"
  }
}

fn crossings(count: Int) -> Text { count.with_noun("crossing", "crossings") }

fn list() -> Text {
  var rows = List<List<Text>>()
  for index, puzzle in mailbag.puzzles {
    rows.push(["  {index + 1}", puzzle.title, crossings(puzzle.par)])
  }

  view.columns(rows)
}

fn Game.play(edit self, number: Int) -> Text {
  self = Game.numbered(number)
    else return "The puzzles go from 1 to {mailbag.puzzles.size}. Try \"list\"."
  @introduction()
}

fn Game.surprise(edit self, chosen: Int?) -> Text {
  number = chosen else (1 + Random.below(99_999))  // A short number is easy to pass on.
  self = Game(:surprise(number), surprise.puzzle(number))
  @introduction()
}
