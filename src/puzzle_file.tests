import ./atlas { Atlas, Parcel }
import ./stock { ambry, bobbin, cruet, felt, paper }

const round_trip = Atlas(stock.legend, ambry, [
  (cruet, ambry, :remove(paper)),
  (bobbin, cruet, :swap(felt, paper)),
  (ambry, cruet, :open),
  (ambry, bobbin, :add(felt)),
])

test "a puzzle is written with its layers from the outside in, and its borders as on the map" {
  start = Parcel { at: bobbin, layers: [paper, felt] }
  puzzle = Puzzle.of("A Hat", "It's wet.", round_trip, start) else panic("it can be delivered")
  expect encode(puzzle) == """
    title: A Hat
    story: It's wet.
    from: Bobbin
    to: Ambry
    layers: felt paper
    Ambry -> Bobbin adds felt
    Ambry -> Cruet waves it through
    Bobbin -> Cruet swaps felt for paper
    Cruet -> Ambry takes off paper
    """
}

test "an empty story and no layers are left out" {
  atlas = Atlas(stock.legend, bobbin, [(ambry, bobbin, :open)])
  puzzle = Puzzle.of("A Hat", "", atlas, Parcel { at: ambry }) else panic("it can be delivered")
  expect encode(puzzle) == "title: A Hat\nfrom: Ambry\nto: Bobbin\nAmbry -> Bobbin waves it through"
}
