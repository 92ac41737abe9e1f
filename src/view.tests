const crossroads = Atlas(:cruet, [
  (:ambry, :bobbin, :add(:oilcloth)),
  (:ambry, :cruet, :remove(:burlap)),
  (:bobbin, :ambry, :swap(:paper, :felt)),
  (:bobbin, :cruet, :open),
])

test "layers are drawn from the outside in" {
  expect layers([]) == "    GIFT (bare)"
  expect layers([:felt]) == "    felt > GIFT (1 layer)"
  expect layers([:felt, :paper]) == "    paper > felt > GIFT (2 layers)"
  expect layers([:felt, :paper], shown: 2) == "    paper > felt > GIFT (2 layers)"
  expect layers([:felt, :paper, :burlap], shown: 1) == "    burlap > ...2 more... > GIFT (3 layers)"
}

test "the layers can be read back from the drawing" (wrappers: List<Wrapper>) {
  drawing = layers(wrappers, shown: wrappers.size)
  expect drawing.words().filter_map(word => Wrapper.from_name(word)).reversed() == wrappers
  expect drawing.lines().all(line => line.size <= 78)
}

test "exits say which borders would refuse the parcel" {
  expect exits(crossroads, Parcel { at: :ambry, layers: [:burlap, :felt] }) == """
    From Ambry, bound for Cruet:
      Bobbin  adds oilcloth
      Cruet   takes off burlap  (would refuse it)
    """
}

test "a dead end says so" {
  expect exits(crossroads, Parcel { at: :cruet, layers: [:felt] })
    == "No border leads out of Cruet. Try \"undo\"."
}

test "the map lists every border" {
  expect map(crossroads, :bobbin) == """
    Borders go one way. The parcel is in Bobbin, and its address is Cruet.
      Ambry   -> Bobbin  adds oilcloth
              -> Cruet   takes off burlap
    * Bobbin  -> Ambry   swaps paper for felt
              -> Cruet   waves it through
    """
}

test "a stop names the outermost 24 layers, and counts only what's left" {
  papers = List.filled(23, Wrapper.paper)
  named = "felt > {"paper > ".repeat(23)}"
  expect layers(papers + [:felt]).words().list().join(" ") == "{named}GIFT (24 layers)"
  expect layers([Wrapper.burlap] + papers + [:felt]).words().list().join(" ")
    == "{named}...1 more... > GIFT (25 layers)"
}
