// A player with pencil and paper, who copies down the printed map and keeps track of the parcel by
// the words of the spec. It knows only text, and so it shares no code with the game.

data Border { from: Text, to: Text, effect: Text }
data Stop { at: Text, outside_in: List<Text> }

pub type Player { borders: List<Border>, address: Text, par: Int, stops: List<Stop> }

fn between(text: Str, before: Str, after: Str) -> Text {
  (_, some(rest)) = text.cut_text(before) else panic("no \"{before}\" in {text}")
  rest.cut_text(after).0
}

// The text with one space between words, so that it can be compared wherever its lines break.
pub fn squeezed(text: Str) -> Text { text.words().list().join(" ") }

fn read_borders(map: Str) -> List<Border> {
  var borders = List<Border>(), from = ""
  for line in map.lines() {
    (label, some(rest)) = line.cut_text("-> ") else continue
    if label.words().last() is some(name) { from = name }
    (to, effect) = rest.cut(' ')
    borders.push(Border { from, to, effect: squeezed(effect else "") })
  }

  borders
}

// Reads a puzzle's introduction.
pub fn Player.new(page: Str) -> Player {
  at = between(page, "The parcel is in ", ",")
  drawn = between(page, "The parcel is in {at}:", "GIFT")
  outside_in = drawn.words().filter(word => word != ">").map(word => copy word)
  Player {
    borders: read_borders(page),
    address: between(page, "its address is ", "."),
    par: between(page, "It can be done in ", " ").replace(",", "").to_int()
      else panic("a count follows"),
    stops: [Stop { at, outside_in }],
  }
}

fn Player.now(self) -> Stop { @stops[@stops.size - 1] }

pub fn Player.crossings(self) -> Int { @stops.size - 1 }

fn Player.is_done(self) -> Bool { @now() == Stop { at: @address, outside_in: [] } }

fn Player.exits(self) -> List<Border> { @borders.filter(border => border.from == @now().at) }

// Returns none if the border refuses the parcel.
fn Player.stop_beyond(self, border: Border) -> Stop? {
  var layers = @now().outside_in
  match border.effect.words().list() {
    ["waves", "it", "through"] => {}
    ["adds", given] => layers.insert(0, given)
    ["takes", "off", taken] => if layers.first() == taken { layers.remove(0) } else { return none }
    ["swaps", taken, "for", given] => if layers.first() == taken {
      layers[0] = given
    } else {
      return none
    }
    else => panic("no border {border.effect}")
  }

  Stop { at: border.to, outside_in: layers }
}

fn Player.drawing(self, shown: Size) -> Text {
  layers = @now().outside_in
  var text = layers.first_items(shown).map(name => "{name} > ").join("")
  if layers.size > shown {
    text.add("...{(layers.size - shown).with_commas()} more... > ")
  }

  "{text}GIFT ({if layers.is_empty() { "bare" } else { layers.size.with_noun("layer") }})"
}

fn Player.outlook(self) -> Text {
  if @is_done() {
    verdict = if @crossings() == @par {
      "Nobody could do it in fewer."
    } else {
      "It can be done in {@par.with_commas()}."
    }

    return "Delivered, bare, in {@crossings().with_commas()} crossings! {verdict} Type \"next\" for another parcel."
  }

  if @exits().is_empty() { return "No border leads out of {@now().at}. Try \"undo\"." }

  var text = "From {@now().at}, bound for {@address}:"
  for border in @exits() {
    text.add(" {border.to} {border.effect}")
    if @stop_beyond(border) is none { text.add(" (would refuse it)") }
  }

  text
}

// Why the parcel can't go there, or none if it can.
fn Player.refusal(self, to: Str) -> Text? {
  if @is_done() { return "The gift has arrived, and is staying in {@address}." }
  border = @exits().first_where(exit => exit.to == to)
    else return "No border leads from {@now().at} to {to}."
  if @stop_beyond(border) is not none { return none }

  wanted = border.effect.trim_prefix("takes off ").trim_prefix("swaps ").cut(' ').0
  seen = @now().outside_in.first() else "a bare gift"
  "Refused! The border into {to} admits only {wanted}, and sees {seen}."
}

// Each of the rest takes the game's reply to a command, and checks every word of it.

pub fn Player.go(edit self, route: [Text], reply: Str) {
  var expected = ""
  for index, to in route {
    if @refusal(to) is some(why) {
      expected.add("{why} ")
      if index < route.size - 1 { expected.add("The rest of that route is called off. ") }
      break
    }

    border = @exits().first_where(exit => exit.to == to) else panic("it wasn't refused")
    @stops.push(@stop_beyond(border) else panic("it wasn't refused"))
    expected.add("The border into {to} {border.effect}. {@drawing(24)} ")
    if to == @address and not @is_done() {
      expected.add("This is the address, but nobody will sign for it while it's wrapped. ")
    }
  }

  expect squeezed(reply) == expected + @outlook()
}

pub fn Player.look(self, reply: Str, after: Str = "") {
  expect squeezed(reply) == "{after}The parcel is in {@now().at}: {@drawing(24)} {@outlook()}"
}

pub fn Player.undo(edit self, count: Int, reply: Str) {
  if @crossings() == 0 {
    expect reply == "There's nothing to undo."
  } else if count > @crossings() {
    expect reply == "The parcel has made only {@crossings().with_noun("crossing")}."
  } else {
    @stops.truncate(@stops.size - count)
    @look(reply, after: "Took back {count.with_noun("crossing")}. ")
  }
}

pub fn Player.restart(edit self, reply: Str) {
  @stops.truncate(1)
  @look(reply, after: "Returned to sender. ")
}

pub fn Player.layers(self, reply: Str) {
  expect squeezed(reply) == @drawing(@now().outside_in.size)
}

pub fn Player.map(self, reply: Str) {
  expect reply.lines()[0]
    == "Borders go one way. The parcel is in {@now().at}, and its address is {@address}."
  expect read_borders(reply) == @borders

  // A country with no way out has no row to mark.
  marked = reply.lines().filter(line => line.contains("*")).map(line => between(line, "* ", " "))
  expect marked == if @exits().is_empty() { List<Text>() } else { [@now().at] }
}
