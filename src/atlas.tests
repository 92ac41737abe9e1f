import ./stock { ambry, bobbin, cruet, felt }

test "a border leads one way, and exits come in the order of the alphabet" {
  atlas = Atlas(stock.legend, cruet, [(bobbin, cruet, :open), (bobbin, ambry, :add(felt))])
  expect atlas.exits(bobbin) == [(ambry, :add(felt)), (cruet, :open)]
  expect atlas.exits(ambry) == [] and atlas.exits(cruet) == []
}
