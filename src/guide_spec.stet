// What it means for several crossings to be the ones that hints give, one after another.
part of guide

// Whether the shortest delivery takes just that many crossings.
pub spec fn is_shortest(atlas: Atlas, parcel: Parcel, total: Int) -> Bool {
  can_deliver(atlas, parcel.at, parcel.layers, total) and every limit: Int {
    if limit < total { not can_deliver(atlas, parcel.at, parcel.layers, limit) }
  }
}

// Whether crossing to `to` begins a shortest delivery, of `left` crossings, and wins any tie.
spec fn is_hinted(atlas: Atlas, at: Country, layers: [Wrapper], to: Country, left: Int) -> Bool {
  can_deliver_via(atlas, at, layers, to, left)
    and not can_deliver(atlas, at, layers, left - 1)
    and every other: Country {
      if can_deliver_via(atlas, at, layers, other, left) { atlas.is_in_order(to, other) }
    }
}

// Where a route takes a parcel, and what it has on there.
spec fn country_along(start: Parcel, route: [Country]) -> Country { route.last() else start.at }

spec fn layers_along(atlas: Atlas, start: Parcel, route: [Country]) -> [Wrapper] {
  to = route.last() else return start.layers
  earlier = route[..route.size - 1]
  layers = layers_along(atlas, start, earlier)
  rule = atlas.border(country_along(start, earlier), to) else return layers
  rewrapped(rule, layers)
}

// Whether each crossing is the one to hint at its own stop, on a delivery of `total` crossings.
pub spec fn follows_hints(atlas: Atlas, start: Parcel, route: [Country], total: Int) -> Bool {
  to = route.last() else return true
  earlier = route[..route.size - 1]
  layers = layers_along(atlas, start, earlier)
  follows_hints(atlas, start, earlier, total)
    and is_hinted(atlas, country_along(start, earlier), layers, to, total - earlier.size)
}

// The first crossing of a shortest delivery leaves a shortest one that's one crossing shorter.
proof fn leaves_one_less(atlas: Atlas, before: Parcel, after: Parcel, rule: Rule, left: Size) {
  require is_shortest(atlas, before, left), atlas.border(before.at, after.at) == rule
  require can_deliver_via(atlas, before.at, before.layers, after.at, left)
  require after.layers == rewrapped(rule, before.layers)
  claim is_shortest(atlas, after, left - 1)

  prove every limit: Int {
    if limit < left - 1 { not can_deliver(atlas, after.at, after.layers, limit) }
  } by {
    if limit < left - 1 {
      prove not can_deliver(atlas, before.at, before.layers, limit + 1)
    }
  }
}

// From the same stop, a longer hint begins with the crossings of a shorter one.
pub proof fn longer_begins_with_shorter(
  atlas: Atlas,
  start: Parcel,
  shorter: [Country],
  longer: [Country],
  total: Int,
) {
  require follows_hints(atlas, start, shorter, total), follows_hints(atlas, start, longer, total)
  require shorter.size <= longer.size
  claim shorter == longer[..shorter.size]
  decreases longer.size

  if shorter.size > 0 {
    earlier = shorter[..min(shorter.size, longer.size - 1)]
    longer_begins_with_shorter(atlas, start, earlier, longer[..longer.size - 1], total)
  }
}
