// The numbered puzzles, easiest first.
import ./atlas { Atlas, Country, Parcel }
import ./puzzle { Puzzle }
import ./stock {
  ambry, bobbin, burlap, cruet, doily, etui, felt, fussmark, grommet, kerfuffle, oilcloth, paper,
  tizzy, wimple,
}
import ./wrapping { Rule, Wrapper }

pub const puzzles: List<Puzzle> = [
  scarf(),
  marmalade(),
  teapot(),
  cuckoo_clock(),
  kite(),
  accordion(),
  thimble(),
  snow_globe(),
]

// Every parcel is posted in Ambry. This runs at build time, so a puzzle with no solution can't
// ship.
fn posted(
  title: Str,
  story: Str,
  address: Country,
  layers: [Wrapper],
  borders: [(Country, Country, Rule)],
) -> Puzzle {
  Puzzle.of(title, story, Atlas(stock.legend, address, borders), Parcel { at: ambry, layers })
    else panic("a numbered puzzle has no solution")
}

fn scarf() -> Puzzle {
  story = "Aunt Odile is cold, and she will not sign for anything that she has to unwrap."
  posted(
    "A Scarf for Aunt Odile",
    story,
    doily,
    [],
    [
      (ambry, bobbin, :add(oilcloth)),
      (bobbin, cruet, :open),
      (bobbin, doily, :open),
      (cruet, doily, :remove(oilcloth)),
      (doily, bobbin, :open),
    ],
  )
}

fn marmalade() -> Puzzle {
  story = "Etui admits only burlap, and Doily only felt, which no border hands out for free."
  posted(
    "Marmalade for the Twins",
    story,
    etui,
    [],
    [
      (ambry, bobbin, :add(paper)),
      (ambry, cruet, :add(burlap)),
      (bobbin, cruet, :swap(paper, felt)),
      (cruet, ambry, :open),
      (cruet, doily, :remove(felt)),
      (doily, bobbin, :add(oilcloth)),
      (doily, etui, :remove(burlap)),
    ],
  )
}

fn teapot() -> Puzzle {
  story = "Three inspectors wait along one road. Dress for the last of them first."
  posted(
    "A Teapot for the Vicar",
    story,
    fussmark,
    [],
    [
      (ambry, bobbin, :add(oilcloth)),
      (ambry, cruet, :add(paper)),
      (ambry, doily, :remove(burlap)),
      (bobbin, ambry, :add(burlap)),
      (bobbin, cruet, :swap(oilcloth, paper)),
      (cruet, ambry, :swap(paper, felt)),
      (doily, ambry, :open),
      (doily, etui, :remove(oilcloth)),
      (etui, fussmark, :remove(felt)),
    ],
  )
}

fn cuckoo_clock() -> Puzzle {
  story = "The north hands out paper and the south collects it. Nobody lets you back north."
  posted(
    "A Cuckoo Clock for Cousin Bram",
    story,
    doily,
    [paper, paper],
    [
      (ambry, bobbin, :add(paper)),
      (ambry, doily, :open),
      (bobbin, cruet, :add(paper)),
      (cruet, ambry, :add(paper)),
      (doily, etui, :remove(paper)),
      (etui, fussmark, :remove(paper)),
      (fussmark, grommet, :remove(paper)),
      (grommet, doily, :remove(paper)),
    ],
  )
}

fn kite() -> Puzzle {
  story = "Fussmark is only four crossings away. Getting the felt off again is another matter."
  posted(
    "A Kite for Little Ines",
    story,
    fussmark,
    [],
    [
      (ambry, cruet, :remove(paper)),
      (ambry, etui, :add(felt)),
      (bobbin, etui, :swap(oilcloth, paper)),
      (cruet, ambry, :remove(burlap)),
      (cruet, etui, :open),
      (cruet, fussmark, :open),
      (doily, ambry, :add(paper)),
      (etui, ambry, :add(paper)),
      (etui, doily, :add(burlap)),
      (fussmark, bobbin, :swap(felt, oilcloth)),
    ],
  )
}

fn accordion() -> Puzzle {
  story = "Grommet insists on oilcloth. There is one supplier, and it's nowhere near the door."
  posted(
    "An Accordion for the Lighthouse Keeper",
    story,
    grommet,
    [],
    [
      (ambry, etui, :add(felt)),
      (ambry, fussmark, :add(paper)),
      (bobbin, grommet, :remove(oilcloth)),
      (cruet, ambry, :remove(felt)),
      (cruet, etui, :remove(felt)),
      (doily, etui, :open),
      (doily, fussmark, :remove(oilcloth)),
      (etui, bobbin, :remove(paper)),
      (etui, cruet, :open),
      (etui, fussmark, :open),
      (fussmark, ambry, :add(felt)),
      (fussmark, doily, :swap(paper, oilcloth)),
      (grommet, cruet, :swap(felt, paper)),
    ],
  )
}

fn thimble() -> Puzzle {
  story = "Grandmother wrapped this one herself. It's the size of a hatbox."
  layers: List<Wrapper> = [
    felt,
    burlap,
    oilcloth,
    paper,
    oilcloth,
    burlap,
    felt,
    oilcloth,
    paper,
    oilcloth,
    burlap,
    felt,
  ]
  posted("A Thimble for Mother", story, grommet, layers, [
    (ambry, fussmark, :add(oilcloth)),
    (ambry, grommet, :remove(felt)),
    (bobbin, doily, :add(oilcloth)),
    (bobbin, grommet, :remove(paper)),
    (cruet, doily, :remove(oilcloth)),
    (cruet, etui, :remove(oilcloth)),
    (doily, ambry, :remove(oilcloth)),
    (doily, cruet, :swap(burlap, oilcloth)),
    (doily, fussmark, :add(burlap)),
    (etui, fussmark, :remove(oilcloth)),
    (fussmark, bobbin, :remove(burlap)),
    (fussmark, etui, :remove(paper)),
    (fussmark, grommet, :open),
    (grommet, bobbin, :open),
    (grommet, cruet, :add(oilcloth)),
  ])
}

fn snow_globe() -> Puzzle {
  story = "All ten countries have signed a treaty to simplify the post. This is the result."
  posted(
    "A Snow Globe for the Postmaster General",
    story,
    wimple,
    [],
    [
      (ambry, bobbin, :add(oilcloth)),
      (bobbin, grommet, :add(burlap)),
      (cruet, fussmark, :add(paper)),
      (cruet, tizzy, :add(burlap)),
      (doily, etui, :swap(felt, burlap)),
      (doily, kerfuffle, :open),
      (etui, cruet, :remove(burlap)),
      (etui, grommet, :add(paper)),
      (etui, wimple, :add(paper)),
      (fussmark, tizzy, :remove(paper)),
      (fussmark, wimple, :remove(paper)),
      (grommet, cruet, :open),
      (grommet, doily, :open),
      (kerfuffle, cruet, :add(paper)),
      (kerfuffle, fussmark, :add(burlap)),
      (tizzy, doily, :remove(oilcloth)),
      (tizzy, grommet, :add(felt)),
      (wimple, etui, :swap(burlap, paper)),
      (wimple, fussmark, :remove(burlap)),
    ],
  )
}
