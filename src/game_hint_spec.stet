// What a hint has to say, word for word.
part of game

// Whether a hint's words are true of the parcel as it is now.
spec fn is_true_hint(reply: [u8], trip: Trip, length: HintLength?) -> Bool {
  (at, layers) = (trip.parcel.at, trip.parcel.layers)
  if trip.is_delivered() {
    reply == "The gift has already been delivered."
  } else if any limit: Int { can_deliver(trip.atlas, at, layers, limit) } {
    if length is some(count) { return is_true_long_hint(reply, trip, count) }

    any to: Country, left: Size {
      says_to_cross(reply, trip.atlas.legend.country_name_or_empty(to), left)
        and is_hinted(trip.atlas, at, layers, to, left)
    }
  } else {
    any count: Int {
      says_to_undo(reply, count) and trip.is_last_chance(trip.length() - count)
    }
  }
}

spec fn is_true_long_hint(reply: [u8], trip: Trip, count: Int) -> Bool {
  any route: [Country], left: Size {
    says_to_follow(reply, trip.atlas.legend, route, left)
      and is_shortest(trip.atlas, trip.parcel.at, trip.parcel.layers, left)
      and route.size == min(count, left)
      and follows_hints(trip.atlas, trip.parcel, route, left)
  }
}

spec fn says_to_cross(reply: [u8], to: [u8], left: Int) -> Bool {
  opaque

  count = decimal_with_commas(left) + if left == 1 { " crossing" } else { " crossings" }
  reply == "Hint: go to " + to + ". The shortest delivery from here takes " + count + "."
}

spec fn says_to_follow(reply: [u8], legend: Legend, route: [Country], left: Int) -> Bool {
  opaque

  count = decimal_with_commas(left) + if left == 1 { " crossing" } else { " crossings" }
  heading = "Hint: the shortest delivery from here takes " + count + ". Type this next:"
  any words: [Text] {
    reply == heading + "\n    " + words.join(" ")
      and words.size == route.size
      and every step, to in route { country_word.is_word_for(words[step], to, legend) }
  }
}

spec fn says_to_undo(reply: [u8], count: Int) -> Bool {
  opaque

  reply
    == "Hint: no bare delivery exists from here, by any route.\nType \"undo "
      + signed_decimal(count)
      + "\" to go back to the last stop that had one."
}
