import random
import ./stock { ambry, bobbin, burlap, cruet, doily, etui, felt, oilcloth, paper, wimple }

// Follows the hints to the end, and returns how many crossings that took.
fn follow_hints(guide: Guide, start: Parcel) -> Int? {
  var trip = Trip(guide.atlas, start)
  loop {
    match guide.hint(trip.parcel) {
      :delivered => {
        expect trip.is_delivered()
        return trip.length()
      }
      :hopeless => {
        expect trip.length() == 0
        return none
      }
      :cross(to, crossings_left) => {
        expect guide.distance(start) == trip.length() + crossings_left
        _ = trip.cross(to)
      }
    }
  }
}

// A plain model, from the spec's words: tries every route of up to `limit` crossings.
fn search(
  borders: [(Country, Country, Rule)],
  address: Country,
  start: Parcel,
  limit: Int,
) -> Int? {
  var reached = Set.of([(start.at, start.layers)])
  for crossings in 0..=limit {
    var next = Set<(Country, List<Wrapper>)>()
    for (at, layers) in reached {
      if at == address and layers.is_empty() { return crossings }
      for (from, to, rule) in borders {
        if from != at { continue }
        var after = copy layers
        match rule {
          :open => {}
          :add(given) => after.push(given)
          :remove(taken) => if after.pop() != taken { continue }
          :swap(taken, given) => if after.pop() == taken { after.push(given) } else { continue }
        }

        next.add((to, after))
      }
    }

    reached = next
  }

  none
}

// Few countries and wrappers make routes cross each other often.
fn any_borders(
  edit rng: random.Rng,
  countries: [Country],
  wrappers: [Wrapper],
  exits: Size,
) -> List<(Country, Country, Rule)> {
  var borders = List<(Country, Country, Rule)>()
  for from in countries {
    for to in rng.sample(countries, exits) {
      (a, b) = (wrappers[rng.below(2)], wrappers[rng.below(2)])
      rules: List<Rule> = [:open, :add(a), :add(a), :remove(a), :remove(a), :swap(a, b)]
      borders.push((from, to, rules[rng.below(rules.size)]))
    }
  }

  borders
}

test "agrees with trying every route" (seed: u32) {
  var rng = random.new(seed)
  countries = rng.sample(all_countries, 4)
  wrappers = rng.sample(all_wrappers, 2)
  borders = any_borders(edit rng, countries, wrappers, exits: 2)
  guide = Guide(Atlas(stock.legend, countries[0], borders))
  for at in countries {
    start = Parcel { at, layers: List.filled_by(rng.below(4), _ => wrappers[rng.below(2)]) }
    crossings = follow_hints(guide, start)
    expected = if crossings is some(count) and count <= 10 { crossings } else { none }
    expect search(borders, countries[0], start, 10) == expected
  }
}

test "a route of any length is what hints give one after another" (seed: u32) {
  var rng = random.new(seed)
  countries = rng.sample(all_countries, 4)
  wrappers = rng.sample(all_wrappers, 2)
  guide =
    Guide(Atlas(stock.legend, countries[0], any_borders(edit rng, countries, wrappers, exits: 4)))
  for at in countries {
    start = Parcel { at, layers: List.filled_by(rng.below(12), _ => wrappers[rng.below(2)]) }
    var trip = Trip(guide.atlas, start)
    for count in 0..12 {
      expect guide.route(start, count) == trip.crossings.map(crossing => crossing.to)
      if guide.hint(trip.parcel) is :cross(to, _) { _ = trip.cross(to) }
    }
  }
}

const two_laundries = Atlas(stock.legend, bobbin, [
  (ambry, bobbin, :remove(paper)),
  (bobbin, ambry, :remove(paper)),
  (ambry, cruet, :add(paper)),
  (cruet, ambry, :add(paper)),
])

test "says that there's no delivery even where routes go on forever" {
  // Paper comes and goes two layers at a time, apart from the last step into Bobbin.
  expect Guide(two_laundries).hint(Parcel { at: ambry }) == :hopeless
}

test "the innermost of 100,000 layers decides the hint" {
  guide = Guide(two_laundries)
  var parcel = Parcel { at: ambry, layers: List.filled(100_001, paper) }
  expect guide.hint(parcel) == :cross(bobbin, 100_001)
  parcel.layers[0] = felt
  expect guide.hint(parcel) == :hopeless
}

test "a detour can be far longer than the map" {
  // Each wrapper can only be shed by trading it for two of the next kind.
  doubling = Atlas(stock.legend, ambry, [
    (ambry, bobbin, :swap(oilcloth, burlap)),
    (bobbin, ambry, :add(burlap)),
    (ambry, cruet, :swap(burlap, paper)),
    (cruet, ambry, :add(paper)),
    (ambry, doily, :swap(paper, felt)),
    (doily, ambry, :add(felt)),
    (ambry, etui, :remove(felt)),
    (etui, ambry, :open),
  ])
  expect follow_hints(Guide(doubling), Parcel { at: ambry, layers: [oilcloth] }) == 30
}

test "a tie goes to the neighbor that's first in the alphabet, but a shorter route beats it" {
  guide = Guide(Atlas(stock.legend, etui, [
    (ambry, wimple, :open),
    (ambry, cruet, :add(felt)),
    (ambry, doily, :open),
    (ambry, bobbin, :open),
    (bobbin, doily, :open),
    (cruet, etui, :remove(felt)),
    (doily, etui, :open),
    (wimple, etui, :open),
  ]))
  expect guide.hint(Parcel { at: ambry }) == :cross(cruet, 2)
  expect guide.route(Parcel { at: ambry }, 5) == [cruet, etui]
}
