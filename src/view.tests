import random
import ./player { squeezed }
import ./stock { ambry, bobbin, burlap, cruet, felt, oilcloth, paper }
import ./wrapping { all_wrappers }

const crossroads = Atlas(stock.legend, cruet, [
  (ambry, bobbin, :add(oilcloth)),
  (ambry, cruet, :remove(burlap)),
  (bobbin, ambry, :swap(paper, felt)),
  (bobbin, cruet, :open),
])

test "layers are drawn from the outside in" {
  expect layers(stock.legend, []) == "    GIFT (bare)"
  expect layers(stock.legend, [felt]) == "    felt > GIFT (1 layer)"
  expect layers(stock.legend, [felt, paper]) == "    paper > felt > GIFT (2 layers)"
  expect layers(stock.legend, [felt, paper], shown: 2) == "    paper > felt > GIFT (2 layers)"
  expect layers(stock.legend, [felt, paper, burlap], shown: 1)
    == "    burlap > ...2 more... > GIFT (3 layers)"
}

test "the layers can be read back from the drawing" (wrappers: List<Wrapper>) {
  drawing = layers(stock.legend, wrappers, shown: wrappers.size)
  expect drawing.words()
      .filter_map(
        word => all_wrappers.first_where(wrapper => stock.legend.wrapper_name(wrapper) == word)
      )
      .reversed()
    == wrappers
  expect drawing.lines().all(line => line.size <= 78)
}

test "exits say which borders would refuse the parcel" {
  expect exits(crossroads, Parcel { at: ambry, layers: [burlap, felt] }) == """
    From Ambry, bound for Cruet:
      Bobbin  adds oilcloth
      Cruet   takes off burlap  (would refuse it)
    """
}

test "a dead end says so" {
  expect exits(crossroads, Parcel { at: cruet, layers: [felt] })
    == "No border leads out of Cruet. Try \"undo\"."
}

test "the map lists every border" {
  expect map(crossroads, bobbin) == """
    Borders go one way. The parcel is in Bobbin, and its address is Cruet.
      Ambry   -> Bobbin  adds oilcloth
              -> Cruet   takes off burlap
    * Bobbin  -> Ambry   swaps paper for felt
              -> Cruet   waves it through
    """
}

test "a stop names the outermost 24 layers, and counts only what's left" {
  papers = List.filled(23, paper)
  named = "felt > {"paper > ".repeat(23)}"
  expect squeezed(layers(stock.legend, papers + [felt])) == "{named}GIFT (24 layers)"
  expect squeezed(layers(stock.legend, [burlap] + papers + [felt]))
    == "{named}...1 more... > GIFT (25 layers)"
}

fn words_per_line(story: Str) -> List<Int> {
  paragraph(story).lines().map(line => line.words().count())
}

test "a story is wrapped by its columns on a terminal, and only at spaces" {
  expect words_per_line("Мельник ждёт пирог, а брод глубок. ".repeat(6)) == [13, 13, 10]
  expect words_per_line("磨坊主在等他的派， ".repeat(5)) == [4, 1]
  expect words_per_line("cafe\u{301} ".repeat(15) + "thé x") == [16, 1]
  expect words_per_line("好 {"深".repeat(40)} 好 好") == [1, 1, 2]
}

// Characters of one to four bytes, and the columns that each takes on a terminal.
const glyphs: List<(Text, Int)> = [
  ("a", 1),
  ("ж", 1),
  ("€", 1),
  ("派", 2),
  ("，", 2),
  ("🥧", 2),
  ("\u{301}", 0),
]

fn columns_of(text: Str) -> Int {
  glyphs.sum(((glyph, width)) => text.count(glyph) * width) + text.count(" ")
}

test "each line of any story takes as many words as fit in 78 columns" (seed: u32) {
  var rng = random.new(seed)
  story = List
    .filled_by(rng.between(1, 60), _ => {
      size = rng.between(1, if rng.below(10) == 0 { 90 } else { 8 })
      List.filled_by(size, _ => glyphs[rng.below(glyphs.size)].0).join("")
    })
    .join(" ")

  wrapped = paragraph(story)
  lines = wrapped.lines()
  expect lines.join(" ") == story
  for index, line in lines {
    expect columns_of(line) <= 78 or not line.contains(" ")
    if lines.get(index + 1) is some(next) { expect columns_of("{line} {next.cut(' ').0}") > 78 }
  }
}
