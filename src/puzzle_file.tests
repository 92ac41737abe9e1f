import random
import ./atlas { Atlas, Parcel }
import ./author { Plan }
import ./samples { pie }
import ./stock { ambry, bobbin, cruet, felt, paper }

const round_trip = Atlas(stock.legend, ambry, [
  (cruet, ambry, :remove(paper)),
  (bobbin, cruet, :swap(felt, paper)),
  (ambry, cruet, :open),
  (ambry, bobbin, :add(felt)),
])

test "a puzzle is written with its layers from the outside in, and its borders as on the map" {
  start = Parcel { at: bobbin, layers: [paper, felt] }
  puzzle = Puzzle.of("A Hat", "It's wet.", round_trip, start) else panic("it can be delivered")
  expect encode(puzzle) == """
    title: A Hat
    story: It's wet.
    from: Bobbin
    to: Ambry
    layers: felt paper
    Ambry -> Bobbin adds felt
    Ambry -> Cruet waves it through
    Bobbin -> Cruet swaps felt for paper
    Cruet -> Ambry takes off paper
    """
}

test "an empty story and no layers are left out" {
  atlas = Atlas(stock.legend, bobbin, [(ambry, bobbin, :open)])
  puzzle = Puzzle.of("A Hat", "", atlas, Parcel { at: ambry }) else panic("it can be delivered")
  expect encode(puzzle) == "title: A Hat\nfrom: Ambry\nto: Bobbin\nAmbry -> Bobbin waves it through"
}

// The file as it would be exported, or else why it's refused.
fn tidied(contents: [u8]) -> Text {
  encode(decode(contents)) catch fault { fault.reason }
}

test "a file is read with its lines in any order" {
  expect decode(pie).par == 3 and tidied(pie) == pie
  expect tidied(pie.lines().reversed().join("\n")) == pie
}

test "case, comments, spaces and line ends don't matter, and a name keeps its first spelling" {
  file = "\u{feff}# Two ways.\r\n\r\n  Port   ->  Zinc  ADDS  Foil\r\nport\t-> deWitt adds FOIL\r\n"
    + "TO : Portly\r\n  # from: Zinc\nDEWITT -> portly Takes Off foil\r\nlayers:\nstory: \n"
    + "Title:  Socks ->   Gran: #2 \r\nFrom:PORT\r"
  expect tidied(file) == """
    title: Socks -> Gran: #2
    from: Port
    to: Portly
    deWitt -> Portly takes off Foil
    Port -> deWitt adds Foil
    Port -> Zinc adds Foil
    """
}

test "a name may be one of the file's own words, or have 20 letters" {
  file = """
    title: Crème brûlée
    from: To
    to: Abcdefghijklmnopqrst
    layers: for
    Title -> Abcdefghijklmnopqrst takes off help
    To -> Title swaps for for help
    """
  expect tidied(file) == file
}

test "the first faulty line is named, counting every line" {
  (line, reason) = each(
    ("Title:", "title is given twice"),
    ("story: Again", "story is given twice"),
    ("from: Market", "from is given twice"),
    ("to: Help", "to is given twice"),
    ("layers:", "layers is given twice"),
    ("ford -> MILL waves it through", "Ford -> Mill is given twice"),
    ("Mill -> Help adds tin", "Help is a command"),
    ("m -> Mill adds tin", "m is a command"),
    ("Mill -> Ford swaps moss for sap", "more than 4 wrappers"),
    ("Mill -> F0rd adds tin", `"F0rd" isn't a name of 1 to 20 letters, A to Z`),
    ("Mill -> Ford adds crêpe", `"crêpe" isn't a name of 1 to 20 letters, A to Z`),
    ("Mill -> Ford adds \u{1b}c", "\"\u{fffd}c\" isn't a name of 1 to 20 letters, A to Z"),
  )
  expect tidied("# A second try\n\n{pie}\n{line}\nto: Ford") == "line 13: {reason}"
}

test "a malformed line says what's wrong" {
  (reason, lines) = each(
    ("the title is empty", "title:|title:  \t"),
    ("the title has a control character", "title: a\tb|title: a\u{7f}|title: a\r\r"),
    ("the story has a control character", "story: \u{1b}[2J|story: \u{9b}|story: a\u{202e}b"),
    ("isn't a name", "from:|to: New York|layers: tin, wax|from: Abcdefghijklmnopqrstu"),
    ("expected a line like", "title A Pie|size: 3|A->B adds tin|A ->|A B adds tin"),
    ("expected \"adds tin\"", "A -> B|A -> B adds|A -> B adds tin # why|A -> B swaps tin to wax"),
  )
  for line in lines.split('|') {
    expect tidied(line).starts_with("line 1: ") and tidied(line).contains(reason)
  }
}

test "only a comment may be in another encoding" {
  latin: List<u8> = [0xe9]
  expect tidied(concat(["# caf", latin, "\n", pie])) == pie
  expect tidied(concat(["title: caf", latin])) == "line 1: it isn't UTF-8"
}

test "ten countries and four wrappers are the most" {
  full = "{pie}\nA -> B adds moss\nC -> D adds MOSS\nE -> F adds tin\n"
  expect decode(full).par == 3
  expect tidied("{full}F -> G waves it through") == "line 14: more than 10 countries"
  expect tidied("{full}F -> Go waves it through") == "line 14: Go is a command"
  expect tidied("layers: a b c d A e") == "line 1: more than 4 wrappers"
}

test "a file with no faulty line may still be no puzzle" {
  expect tidied("") == "title is missing"
  expect tidied("title: Lost") == "from is missing"
  expect tidied("title: Lost\nfrom: Ash") == "to is missing"
  expect tidied("title: Done\nfrom: Ash\nto: ash") == "the gift is already delivered"
  expect tidied("title: Far\nfrom: Ash\nto: Elm") == "no bare delivery exists"
  expect tidied("title: Stuck\nfrom: Ash\nto: Ash\nlayers: tin") == "no bare delivery exists"
}

test "a carelessly typed file gives just the puzzle that its author meant" (seed: u32) {
  var rng = random.new(seed)
  for _ in 0..10 {
    plan = Plan(edit rng)
    shortest = plan.shortest(limit: 7)
    puzzle = decode(plan.careless_text(edit rng)) catch fault {
      expect (fault.reason, shortest) is ("the gift is already delivered", some(0))
        | ("no bare delivery exists", none)
      continue
    }

    expect encode(puzzle) == plan.tidy_lines().join("\n")
    expect puzzle.par > 0 and shortest == if puzzle.par <= 7 { puzzle.par } else { none }
  }
}

test "no damaged file panics, or gets a control character printed" (at: u8, damage: List<u8>) {
  place = Int(at) % pie.size
  said = tidied(concat([pie.bytes[..place], damage, pie.bytes[place + 1..]]))
  expect not said.char_list().any(c => c != '\n' and c.is_unsafe_to_print())
}

// A search for the longest delivery found this map. Another solver gave the same length.
test "a puzzle whose shortest delivery takes 80 million crossings is no impossible one" {
  lines = """
    title: Long; from: G; to: F; layers: z; A -> A takes off w; A -> C takes off x;
    A -> F adds z; A -> G swaps y for x; B -> C swaps x for w; B -> G swaps y for w;
    B -> I takes off w; B -> K adds z; C -> A adds x; C -> D swaps w for w; C -> J takes off x;
    C -> K swaps y for x; D -> A swaps y for z; D -> D swaps w for y; D -> G takes off z;
    D -> I adds z; E -> F swaps x for x; E -> J adds y; E -> K takes off y; F -> E adds x;
    F -> F takes off x; F -> G swaps z for w; F -> I swaps x for x; G -> B takes off z;
    G -> C swaps y for z; G -> D adds z; G -> E swaps x for w; G -> K swaps w for z;
    I -> A takes off x; I -> B adds w; I -> D takes off w; I -> K swaps y for w; J -> C adds z;
    J -> E takes off x; J -> F swaps x for y; J -> K adds x; K -> E adds y;
    K -> F swaps y for w; K -> G swaps w for z
    """
  puzzle = decode(lines.replace(";", "\n"))
  expect puzzle.par == 80_754_626
  expect puzzle.guide.hint(puzzle.start) is :cross(_, 80_754_626)
}
