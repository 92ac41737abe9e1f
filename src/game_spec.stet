// What it means for a game to be new, to have moved on or gone back, and to be shown in a reply.
part of game

// Whether this is that puzzle, with no crossing made yet.
spec fn Game.is_new(self, source: Source, puzzle: Puzzle) -> Bool {
  @source == source and @puzzle == puzzle and @trip.length() == 0 and @trip.parcel == puzzle.start
}

spec fn Game.is_new_numbered(self, number: Int) -> Bool {
  1 <= number <= mailbag.puzzles.size and @is_new(:numbered(number), mailbag.puzzles[number - 1])
}

// Whether `later` is this same game, with any number of further crossings.
spec fn Game.leads_to(self, later: Game) -> Bool {
  @source == later.source and @puzzle == later.puzzle and @trip.leads_to(later.trip)
}

// Whether this is `later` as it was at one of its stops.
spec fn Game.is_back_at(self, later: Game, stop: Int) -> Bool {
  @leads_to(later)
    and @trip.length() == stop
    and @trip.parcel.at == later.trip.country_at(stop)
    and @trip.parcel.layers == later.trip.layers_at(stop)
}

// Whether this is `earlier` after as much of the route as the borders allow.
spec fn Game.has_followed(self, earlier: Game, route: [Country]) -> Bool {
  began = earlier.trip.length()
  made = @trip.length() - began
  earlier.leads_to(self)
    and made <= route.size
    and (every step in 0..made { @trip.crossings[began + step].to == route[step] })
    and (made == route.size or not @trip.can_cross(route[made]))
}

// Whether the reply says where the parcel is, and draws its layers.
spec fn shows(reply: [u8], trip: Trip) -> Bool {
  heading = "The parcel is in " + trip.atlas.legend.country_name_or_empty(trip.parcel.at) + ":"
  ink(reply).contains(ink(heading) + drawing(trip.atlas.legend, trip.parcel.layers, 24))
}

// What has to be said of each crossing after the first `began`: the border, what it did, and the
// layers that it left.
spec fn stops(atlas: Atlas, start: Parcel, history: [Crossing], began: Int) -> [u8] {
  if history.size <= max(began, 0) { return [] }

  last = history[history.size - 1]
  layers = layers_after(start, history)
  entered = atlas.legend.country_name_or_empty(last.to)
  warning = "This is the address, but nobody will sign for it while it's wrapped."
  stops(atlas, start, history[..history.size - 1], began)
    + ink("The border into " + entered + " " + view.effect_words(atlas.legend, last.rule) + ".")
    + drawing(atlas.legend, layers, 24)
    + if last.to == atlas.address and layers.size > 0 { ink(warning) } else { [] }
}

spec fn shows_stops(reply: [u8], trip: Trip, began: Int) -> Bool {
  ink(reply).starts_with(stops(trip.atlas, trip.start, trip.crossings, began))
}
