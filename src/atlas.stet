// The countries, the one-way borders between them, and what it means for a parcel to be delivered.
import ./wrapping { Rule, Wrapper, is_admitted, rewrapped, wrapper_count }

pub const country_count = 10

// A country is known by its place in a puzzle's legend, which has its name.
pub type Country = distinct u8 where it < country_count

pub const all_countries: [Country; country_count] = [0, 1, 2, 3, 4, 5, 6, 7, 8, 9]

// What a puzzle's countries and wrappers are called. The countries are in the order of the
// alphabet, so going through them by number gives that order to maps, exits and hints.
pub data Legend {
  countries: List<Text>,
  wrappers: List<Text>,
  example: Country,  // the one that `go` by itself names, to show how to type a country
} where countries.size <= country_count, wrappers.size <= wrapper_count, is_alphabetical(countries)

fn is_alphabetical(names: [Text]) -> Bool {
  every later, name in names {
    names[..later].all(earlier => earlier.lower_ascii() < name.lower_ascii())
  }
}

pub fn Legend.country_name(self, country: Country) -> Str { @countries[Int(country)] }

pub fn Legend.wrapper_name(self, wrapper: Wrapper) -> Str { @wrappers[Int(wrapper)] }

// The same for claims, which need an answer even for a place that the legend doesn't use.
pub spec fn Legend.country_name_or_empty(self, country: Country) -> Str {
  if Int(country) < @countries.size { @countries[Int(country)] } else { "" }
}

pub spec fn Legend.wrapper_name_or_empty(self, wrapper: Wrapper) -> Str {
  if Int(wrapper) < @wrappers.size { @wrappers[Int(wrapper)] } else { "" }
}

pub data Parcel { at: Country, layers: List<Wrapper> = [] }

// At most one border leads from a country to another, so naming a neighbor names a crossing.
pub type Atlas {
  pub readonly legend: Legend,
  pub readonly address: Country,
  rules: [[Rule?; country_count]; country_count],
}
  // A border only leads to a country that has a name.
  claim every from: Country, to: Country {
    if @rules[Int(from)][Int(to)] is not none { Int(to) < @legend.countries.size }
  }

pub fn Atlas.new(legend: Legend, address: Country, borders: [(Country, Country, Rule)]) -> Atlas {
  require borders.all(border => Int(border.1) < legend.countries.size)
  claim result.legend == legend and result.address == address

  // It has every border that's listed, and no others.
  claim every from: Country, to: Country, rule: Rule {
    (result.border(from, to) == rule) == borders.has((from, to, rule))
  }

  var rules: [[Rule?; country_count]; country_count] = [[none; country_count]; country_count]
  for (from, to, rule) in borders {
    if rules[Int(from)][Int(to)] is not none { panic("a border is listed twice") }
    rules[Int(from)][Int(to)] = rule
  }

  Atlas { legend, address, rules }
}

pub fn Atlas.border(self, from: Country, to: Country) -> Rule? { @rules[Int(from)][Int(to)] }

// Whether `first` comes no later in the alphabet than `second`, ignoring case.
pub spec fn Atlas.is_in_order(self, first: Country, second: Country) -> Bool {
  @legend.country_name_or_empty(first).lower_ascii()
    <= @legend.country_name_or_empty(second).lower_ascii()
}

pub fn Atlas.exits(self, from: Country) -> List<(Country, Rule)> {
  claim every to: Country, rule: Rule { result.has((to, rule)) == (@border(from, to) == rule) }

  all_countries.filter_map(to => @border(from, to).map(rule => (to, rule)))
}

pub fn Atlas.is_delivered(self, parcel: Parcel) -> Bool {
  claim result == (parcel.at == @address and parcel.layers.size == 0)

  parcel.at == @address and parcel.layers.is_empty()
}

// Whether some route of at most `limit` crossings ends at the address with no layers left.
pub spec fn can_deliver(atlas: Atlas, at: Country, layers: [Wrapper], limit: Int) -> Bool {
  decreases max(limit + 1, 0)

  if limit < 0 { return false }
  (at == atlas.address and layers.size == 0) or any to: Country {
    atlas.border(at, to) is some(rule)
      and is_admitted(rule, layers)
      and can_deliver(atlas, to, rewrapped(rule, layers), limit - 1)
  }
}

// The same, for the routes that begin by crossing to `to`.
pub spec fn can_deliver_via(
  atlas: Atlas,
  at: Country,
  layers: [Wrapper],
  to: Country,
  limit: Int,
) -> Bool {
  atlas.border(at, to) is some(rule)
    and is_admitted(rule, layers)
    and can_deliver(atlas, to, rewrapped(rule, layers), limit - 1)
}
