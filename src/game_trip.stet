// Answers the commands that move the parcel or look at it.
part of game

// Crosses each border in turn, and stops at the first that refuses.
fn Game.go(edit self, route: [Country]) -> Text {
  claim @has_followed(old self, route)
  claim shows_stops(result, @trip, old @trip.length())

  var lines = List<Text>()
  for index, to in route {
    invariant @trip.length() == old @trip.length() + index
    invariant @has_followed(old self, route[..index])
    invariant ink_of_all(lines)
      == stops(@trip.atlas, @trip.start, @trip.crossings, old @trip.length())

    spec earlier = @trip.crossings
    rule = @trip.cross(to) catch refusal {
      lines.push(explain(refusal, @trip, to))
      if index + 1 < route.size { lines.push("The rest of that route is called off.") }
      break
    }

    // The earlier stops are as they were. Saying so spares the prover a long search.
    prove @trip.crossings[..@trip.length() - 1] == earlier
    legend = @trip.atlas.legend
    lines.push("The border into {legend.country_name(to)} {view.effect(legend, rule)}.")
    lines.push(view.layers(legend, @trip.parcel.layers))
    if to == @trip.atlas.address and not @trip.is_delivered() {
      lines.push("This is the address, but nobody will sign for it while it's wrapped.")
    }
  }

  lines.push(@outlook())
  view.join_lines(lines)
}

fn explain(refusal: Refusal, trip: Trip, to: Country) -> Text {
  legend = trip.atlas.legend
  (here, there) = (legend.country_name(trip.parcel.at), legend.country_name(to))
  match refusal {
    :already_delivered => "The gift has arrived, and is staying in {here}."
    :no_border => "No border leads from {here} to {there}."
    :needs(wrapper) => {
      found = if trip.parcel.layers.last() is some(outermost) {
        legend.wrapper_name(outermost)
      } else {
        "a bare gift"
      }

      "Refused! The border into {there} admits only {legend.wrapper_name(wrapper)}, and sees {found}."
    }
  }
}

fn Game.undo(edit self, count: Positive) -> Text {
  if @trip.length() == 0 { return "There's nothing to undo." }
  if count > @trip.length() {
    return "The parcel has made only {crossings(@trip.length())}."
  }

  @trip.undo(count)
  "Took back {crossings(count)}.\n{@look()}"
}

fn Game.look(self) -> Text {
  claim shows(result, @trip)

  legend = @trip.atlas.legend
  heading = "The parcel is in {legend.country_name(@trip.parcel.at)}:"
  reply = "{heading}\n{view.layers(legend, @trip.parcel.layers)}\n{@outlook()}"
  prove appears_at(ink(reply), ink(heading) + drawing(legend, @trip.parcel.layers, 24), 0)
  reply
}

// What the player can do from here.
fn Game.outlook(self) -> Text {
  claim result.starts_with("Delivered")
    == (@trip.parcel.at == @trip.atlas.address and @trip.parcel.layers.size == 0)

  if not @trip.is_delivered() { return view.exits(@trip.atlas, @trip.parcel) }

  verdict = if @trip.length() == @puzzle.par {
    "Nobody could do it in fewer."
  } else {
    "It can be done in {@puzzle.par.with_commas()}."
  }

  "Delivered, bare, in {crossings(@trip.length())}! {verdict}\nType \"next\" for another parcel."
}
