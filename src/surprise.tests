import ./stock { bobbin, burlap, cruet, etui, felt, fussmark, kerfuffle, oilcloth, tizzy, wimple }

test "a number always gives the same puzzle, and other numbers give others" {
  expect puzzle(7) == puzzle(7)
  expect puzzle(7).guide.atlas != puzzle(8).guide.atlas
}

// Players have passed these numbers on. If this fails, mend the code and leave the test alone.
test "surprise 42 is the puzzle that it has always been" {
  drawn = puzzle(42)
  expect drawn.title == "A Trombone for Uncle Osric"
  expect drawn.start == Parcel { at: wimple }
  expect drawn.par == 15
  expect drawn.guide.atlas == Atlas(stock.legend, etui, [
    (bobbin, cruet, :remove(burlap)),
    (bobbin, fussmark, :add(oilcloth)),
    (cruet, fussmark, :open),
    (cruet, tizzy, :remove(oilcloth)),
    (etui, cruet, :add(oilcloth)),
    (etui, wimple, :swap(burlap, felt)),
    (fussmark, etui, :open),
    (fussmark, wimple, :remove(felt)),
    (kerfuffle, bobbin, :remove(oilcloth)),
    (kerfuffle, wimple, :remove(oilcloth)),
    (tizzy, fussmark, :remove(felt)),
    (tizzy, kerfuffle, :remove(oilcloth)),
    (wimple, cruet, :remove(oilcloth)),
    (wimple, fussmark, :add(burlap)),
  ])
}
