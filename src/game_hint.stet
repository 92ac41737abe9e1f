// Answers `hint`: puts what the guide finds into words, and works out how far to undo when no
// delivery is left.
part of game

fn Game.hint(self, length: HintLength?) -> Text {
  claim is_true_hint(result, @trip, length)

  match @puzzle.guide.hint(@trip.parcel) {
    :delivered => "The gift has already been delivered."
    :hopeless => advice_to_undo(@undos_to_recover())
    :cross(to, left) => {
      count = length else return advice_to_cross(@trip.atlas.legend.country_name(to), left)
      advice_to_follow(@trip.atlas.legend, @puzzle.guide.route(@trip.parcel, count), left)
    }
  }
}

fn advice_to_cross(to: Str, left: Size) -> Text {
  claim says_to_cross(result, to, left)

  "Hint: go to {to}. The shortest delivery from here takes {crossings(left)}."
}

fn advice_to_follow(legend: Legend, route: [Country], left: Size) -> Text {
  claim says_to_follow(result, legend, route, left)

  line = route.map(to => country_word.word_for(to, legend)).join(" ")
  "Hint: the shortest delivery from here takes {crossings(left)}. Type this next:\n    {line}"
}

fn advice_to_undo(count: Int) -> Text {
  claim says_to_undo(result, count)

  "Hint: no bare delivery exists from here, by any route.\nType \"undo {count}\" to go back to the last stop that had one."
}

// The fewest undos that make a hopeless parcel deliverable again. Every puzzle starts deliverable,
// and a hopeless parcel stays hopeless wherever it goes, so a binary search finds the turning
// point.
fn Game.undos_to_recover(self) -> Int {
  proved require every limit: Int { not @trip.could_deliver(@trip.length(), limit) }
  claim @trip.is_last_chance(@trip.length() - result)
  claim terminates

  spec length = @trip.length()
  prove @trip.could_deliver(0, @puzzle.par)

  var too_few = 0, enough = @trip.length()
  while enough - too_few > 1 {
    invariant every limit: Int { not @trip.could_deliver(length - too_few, limit) }

    // Undoing `enough` crossings leaves a delivery.
    invariant any limit: Size { @trip.could_deliver(length - enough, limit) }

    count = (too_few + enough) / 2
    var earlier = copy @trip
    earlier.undo(count)
    if @puzzle.guide.distance(earlier.parcel) is some(left) {
      prove @trip.could_deliver(length - count, left)
      enough = count
    } else {
      too_few = count
    }
  }

  prove every later in length - too_few..=length {
    every limit: Size { not @trip.could_deliver(later, limit) }
  } by {
    if @trip.could_deliver(later, limit) {
      trip.hope_reaches_back(@trip, length - too_few, later, limit)
    }
  }

  enough
}
