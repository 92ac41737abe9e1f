import ./stock { ambry, bobbin, felt, paper }

test "a parcel that can't be delivered makes no puzzle" {
  atlas = Atlas(stock.legend, bobbin, [(ambry, bobbin, :remove(felt))])
  expect Puzzle.of("", "", atlas, Parcel { at: ambry, layers: [paper] }) is none
  expect Puzzle.of("", "", atlas, Parcel { at: ambry, layers: [felt] })?.par == 1
}
