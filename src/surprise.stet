// Makes up puzzles. The same number always gives the same one, so that it can be shared.
//
// That holds from one build to the next too. Any change to what's drawn here, to the order of the
// draws, or to the lists of countries and wrappers would turn a shared number into another puzzle.
import random
import ./atlas { Atlas, Country, Parcel, all_countries }
import ./puzzle { Puzzle }
import ./stock
import ./wrapping { Rule, Wrapper, all_wrappers }

const map_size = 7
const shortest_par = 12
const longest_par = 30

const gifts: List<Text> = [
  "A Trombone", "A Fruitcake", "An Umbrella", "A Cactus", "A Music Box", "A Left Slipper",
  "An Egg Timer",
]

const recipients: List<Text> = [
  "the Ferryman", "a Pen Pal", "Uncle Osric", "the Beekeeper", "an Old Rival", "the Night Nurse",
]

// Draws maps until one has a delivery of a good length.
pub fn puzzle(number: Int) -> Puzzle uses nothing {
  claim 12 <= result.par <= 30

  var rng = random.new(number)
  title = "{pick(edit rng, gifts)} for {pick(edit rng, recipients)}"
  loop {
    countries = rng.sample(all_countries, map_size)
    atlas = Atlas(stock.legend, countries[map_size - 1], borders(edit rng, countries))
    story = "The borders were redrawn overnight, and nobody has posted anything since."
    drawn = Puzzle.of(title, story, atlas, Parcel { at: countries[0] }) else continue
    if shortest_par <= drawn.par <= longest_par { return drawn }
  }
}

// Gives each country two ways out. One of them follows a ring, so that no country is cut off.
fn borders(edit rng: random.Rng, countries: [Country]) -> List<(Country, Country, Rule)> {
  wrappers = rng.sample(all_wrappers, 3)
  var drawn = List<(Country, Country, Rule)>()
  for index, from in countries {
    for distance in [1, rng.between(2, countries.size - 1)] {
      drawn.push((from, countries[(index + distance) % countries.size], rule(edit rng, wrappers)))
    }
  }

  drawn
}

fn rule(edit rng: random.Rng, wrappers: [Wrapper]) -> Rule {
  pair = rng.sample(wrappers, 2)
  match rng.below(10) {
    0 => :open
    1..=3 => :add(pair[0])
    4..=7 => :remove(pair[0])
    else => :swap(pair[0], pair[1])
  }
}

fn pick(edit rng: random.Rng, choices: [Text]) -> Text { choices[rng.below(choices.size)] }
