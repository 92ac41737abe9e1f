// The terms that the guide's claims and lemmas use: first what makes a hint right, which needs no
// knowledge of the chart, and then what the chart's costs mean.
part of guide

// Whether the shortest delivery takes just that many crossings.
pub spec fn is_shortest(atlas: Atlas, at: Country, layers: [Wrapper], total: Int) -> Bool {
  can_deliver(atlas, at, layers, total) and every limit: Int {
    if limit < total { not can_deliver(atlas, at, layers, limit) }
  }
}

// Whether `to` is the right crossing to hint. It begins a shortest delivery, of `left` crossings,
// and of the neighbors that would do as well, it's the first in the alphabet.
pub spec fn is_hinted(
  atlas: Atlas,
  at: Country,
  layers: [Wrapper],
  to: Country,
  left: Int,
) -> Bool {
  can_deliver_via(atlas, at, layers, to, left)
    and is_shortest(atlas, at, layers, left)
    and every other: Country {
      if can_deliver_via(atlas, at, layers, other, left) { atlas.is_in_order(to, other) }
    }
}

// A gift is called delivered just when it is, and no delivery is ruled out while one exists.
spec fn is_right_hint(atlas: Atlas, parcel: Parcel, hint: Hint) -> Bool {
  is_delivered = parcel.at == atlas.address and parcel.layers.size == 0
  match hint {
    :delivered => is_delivered
    :hopeless => not is_delivered
      and every limit: Int { not can_deliver(atlas, parcel.at, parcel.layers, limit) }
    :cross(to, left) => not is_delivered and is_hinted(atlas, parcel.at, parcel.layers, to, left)
  }
}

// Where a route takes a parcel, and what it has on there.
spec fn country_along(start: Parcel, route: [Country]) -> Country { route.last() else start.at }

spec fn layers_along(atlas: Atlas, start: Parcel, route: [Country]) -> [Wrapper] {
  to = route.last() else return start.layers
  earlier = route[..route.size - 1]
  layers = layers_along(atlas, start, earlier)
  rule = atlas.border(country_along(start, earlier), to) else return layers
  rewrapped(rule, layers)
}

// Whether each crossing is the one to hint at its own stop, on a delivery of `total` crossings.
pub spec fn follows_hints(atlas: Atlas, start: Parcel, route: [Country], total: Int) -> Bool {
  to = route.last() else return true
  earlier = route[..route.size - 1]
  layers = layers_along(atlas, start, earlier)
  follows_hints(atlas, start, earlier, total)
    and is_hinted(atlas, country_along(start, earlier), layers, to, total - earlier.size)
}

// The rest is about the chart. Costs are compared by asking whether they're within a limit, which
// turns each "cheapest" in the code into an `any`.

spec fn is_within(cost: Cost, limit: Int) -> Bool { cost is some(crossings) and crossings <= limit }

spec fn sheds_then(
  chart: Chart,
  wrapper: Wrapper,
  from: Country,
  onward: Costs,
  limit: Int,
) -> Bool {
  any end: Country {
    chart.shed(wrapper, from, end) is some(spent) and is_within(onward[Int(end)], limit - spent)
  }
}

spec fn sheds_both(
  chart: Chart,
  outer: Wrapper,
  inner: Wrapper,
  from: Country,
  end: Country,
  limit: Int,
) -> Bool {
  any middle: Country {
    chart.shed(outer, from, middle) is some(spent)
      and is_within(chart.shed(inner, middle, end), limit - spent)
  }
}

spec fn sheds_after(
  chart: Chart,
  rule: Rule,
  to: Country,
  wrapper: Wrapper,
  end: Country,
  limit: Int,
) -> Bool {
  match rule {
    :open => is_within(chart.shed(wrapper, to, end), limit)
    :add(given) => sheds_both(chart, given, wrapper, to, end, limit)
    :remove(taken) => taken == wrapper and to == end and limit >= 0
    :swap(taken, given) => taken == wrapper and is_within(chart.shed(given, to, end), limit)
  }
}

spec fn delivers_bare_after(chart: Chart, rule: Rule, to: Country, limit: Int) -> Bool {
  match rule {
    :open => is_within(chart.bare[Int(to)], limit)
    :add(given) => sheds_then(chart, given, to, chart.bare, limit)
    :remove(_) | :swap(_, _) => false
  }
}

spec fn sheds_via(
  atlas: Atlas,
  chart: Chart,
  wrapper: Wrapper,
  from: Country,
  to: Country,
  end: Country,
  limit: Int,
) -> Bool {
  atlas.border(from, to) is some(rule) and sheds_after(chart, rule, to, wrapper, end, limit - 1)
}

spec fn is_best_shed(
  atlas: Atlas,
  chart: Chart,
  wrapper: Wrapper,
  from: Country,
  end: Country,
  cost: Cost,
) -> Bool {
  every limit: Int {
    is_within(cost, limit)
      == any to: Country { sheds_via(atlas, chart, wrapper, from, to, end, limit) }
  }
}

spec fn is_best_bare(atlas: Atlas, chart: Chart, from: Country, cost: Cost) -> Bool {
  every limit: Int {
    is_within(cost, limit)
      == ((from == atlas.address and limit >= 0) or any to: Country {
        atlas.border(from, to) is some(rule) and delivers_bare_after(chart, rule, to, limit - 1)
      })
  }
}

// Each cost in `next` is the best of one crossing, and then what `chart` says is left.
spec fn is_improvement(atlas: Atlas, chart: Chart, next: Chart) -> Bool {
  (every wrapper: Wrapper, from: Country, end: Country {
    is_best_shed(atlas, chart, wrapper, from, end, next.shed(wrapper, from, end))
  }) and every from: Country { is_best_bare(atlas, chart, from, next.bare[Int(from)]) }
}

// Whether the chart's costs for these layers, outermost first, add up to at most `limit`.
spec fn is_charted(chart: Chart, at: Country, layers: [Wrapper], limit: Int) -> Bool {
  claim if result { limit >= 0 }

  outermost = layers.last() else return is_within(chart.bare[Int(at)], limit)
  any end: Country {
    chart.shed(outermost, at, end) is some(spent)
      and is_charted(chart, end, layers[..layers.size - 1], limit - spent)
  }
}

// Whether the core has the costs of the innermost of these layers, and is too deep for that many
// crossings to reach.
spec fn is_core(chart: Chart, core: Core, layers: [Wrapper], crossings: Int) -> Bool {
  core.depth <= max(layers.size - crossings, 0) and every from: Country, limit: Int {
    is_within(core.costs[Int(from)], limit) == is_charted(chart, from, layers[..core.depth], limit)
  }
}

spec fn is_charted_via(
  atlas: Atlas,
  chart: Chart,
  at: Country,
  layers: [Wrapper],
  to: Country,
  limit: Int,
) -> Bool {
  atlas.border(at, to) is some(rule)
    and is_admitted(rule, layers)
    and is_charted(chart, to, rewrapped(rule, layers), limit - 1)
}
