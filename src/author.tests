// An author of random puzzle files, who types carelessly and knows what each file means. It knows
// only text, and so it shares no code with the game.
import random

// `taken` has to be outermost and comes off, and then `given` goes on.
data Border { from: Text, to: Text, taken: Text?, given: Text? }

pub type Plan { from: Text, to: Text, outside_in: List<Text>, borders: List<Border> }

// These are in the order of the alphabet, though not of their bytes.
const countries: List<Text> = ["ash", "Ashby", "deWitt", "Helper", "mi", "MILL", "To", "zinc"]
const wrappers: List<Text> = ["tin", "TinFoil", "for", "Help"]

fn pick(edit rng: random.Rng, names: [Text]) -> Text { names[rng.below(names.size)] }

pub fn Plan.new(edit rng: random.Rng) -> Plan {
  places = rng.sample(countries, rng.between(1, 5)).sorted_by(name => countries.find(name) else 0)
  stuff = rng.sample(wrappers, rng.between(1, 4))
  var borders = List<Border>()
  for from in places {
    for to in places {
      if rng.below(2) == 0 { continue }
      taken: Text? = if rng.below(3) > 0 { pick(edit rng, stuff) } else { none }
      given: Text? = if rng.below(3) == 0 { pick(edit rng, stuff) } else { none }
      borders.push(Border { from, to, taken, given })
    }
  }

  outside_in = List.filled_by(rng.below(4), _ => pick(edit rng, stuff))
  Plan { from: pick(edit rng, places), to: pick(edit rng, places), outside_in, borders }
}

// The file as `export` has to write it, with its borders in the order of the alphabet.
pub fn Plan.tidy_lines(self) -> List<Text> {
  var lines: List<Text> = ["title: 1", "from: {@from}", "to: {@to}"]
  if not @outside_in.is_empty() { lines.push("layers: {@outside_in.join(" ")}") }
  for border in @borders {
    effect = match (border.taken, border.given) {
      (none, none) => "waves it through"
      (none, some(given)) => "adds {given}"
      (some(taken), none) => "takes off {taken}"
      (some(taken), some(given)) => "swaps {taken} for {given}"
    }

    lines.push("{border.from} -> {border.to} {effect}")
  }

  lines
}

// The same file, shuffled and padded. A name may be in any case after its first use.
pub fn Plan.careless_text(self, edit rng: random.Rng) -> Text {
  var lines = @tidy_lines() + ["", "# to: Nowhere"], text = "", used = Set<Text>()
  rng.shuffle(edit lines)
  for line in lines {
    for index, word in line.words().list() {
      is_keyword = index == 5 and line.contains(" swaps ")
      is_name = (countries.has(word) or wrappers.has(word)) and not is_keyword
      is_free = used.has(word) or not is_name
      if is_name { used.add(word) }
      text.add(" ".repeat(rng.below(3)))
      text.add(if is_free and rng.below(2) == 0 { word.upper_ascii() } else { word })
      text.add(" ")
    }

    text.add(if rng.below(2) == 0 { "\r\n" } else { "\n" })
  }

  text
}

// The fewest crossings that deliver the gift, found by trying every route of up to `limit`.
pub fn Plan.shortest(self, limit: Int) -> Int? {
  var reached = Set.of([(@from, @outside_in)])
  for crossings in 0..=limit {
    var next = Set<(Text, List<Text>)>()
    for (at, layers) in reached {
      if at == @to and layers.is_empty() { return crossings }
      for border in @borders.filter(border => border.from == at) {
        var after = copy layers
        if border.taken is some(taken) {
          if after.first() != taken { continue }
          after.remove(0)
        }

        if border.given is some(given) { after.insert(0, given) }
        next.add((border.to, after))
      }
    }

    reached = next
  }

  none
}
