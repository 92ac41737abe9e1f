// Works out hints.
//
// A parcel can have any number of layers, so a search through its states might never end. But while
// a layer is on, nothing under it matters. So it's enough to know, for each wrapper and each two
// countries, how few crossings start in the first with that wrapper outermost, and end in the
// second as its layer comes off. The cost of a whole parcel is then found a layer at a time.
//
// A `Chart` has those costs, and a `Core` has their total for a parcel's inner layers. N crossings
// can only reach the outermost N layers. So a hint of N crossings adds up the rest once, as a core,
// and goes over just the layers around it for each neighbor that it tries.
part guide_proof, guide_spec

import ./atlas {
  Atlas, Country, Parcel, all_countries, can_deliver, can_deliver_via, country_count,
}
import ./trip { Trip }
import ./wrapping { Rule, Wrapper, all_wrappers, is_admitted, rewrapped, wrapper_count }

// A number of crossings, or none for what can't be done.
type Cost = Size?

// A cost for each country.
type Costs = [Cost; country_count]

const impossible: Costs = [none; country_count]

data Chart {
  shedding: [[Costs; country_count]; wrapper_count],  // by wrapper, then start, then end
  bare: Costs,  // to deliver a gift that starts with no layers
}

pub type Guide { pub readonly atlas: Atlas, chart: Chart }
  claim is_improvement(@atlas, @chart, @chart)

// The costs of a parcel's innermost `depth` layers. While those stay on, only the layers around
// them need working out again.
data Core { depth: Size, costs: Costs }

pub type Hint =
  | delivered
  | hopeless
  | cross(to: Country, crossings_left: Size)  // The count includes this crossing.

fn plus(first: Cost, second: Cost) -> Cost { (try first) + (try second) }

fn cheaper(first: Cost, second: Cost) -> Cost {
  min(first else return second, second else return first)
}

fn Chart.shed(self, wrapper: Wrapper, from: Country, end: Country) -> Cost {
  @shedding[Int(wrapper)][Int(from)][Int(end)]
}

// The cost of shedding a layer, and then paying what `onward` asks in the country where it came
// off.
fn Chart.shed_then(self, wrapper: Wrapper, from: Country, onward: Costs) -> Cost {
  claim every limit: Int {
    is_within(result, limit) == sheds_then(self, wrapper, from, onward, limit)
  }

  var best: Cost = none
  for end in all_countries {
    best = cheaper(best, plus(@shed(wrapper, from, end), onward[Int(end)]))
  }

  best
}

// The cost of shedding two layers, the second of them on entering `end`.
fn Chart.shed_both(self, outer: Wrapper, inner: Wrapper, from: Country, end: Country) -> Cost {
  claim every limit: Int {
    is_within(result, limit) == sheds_both(self, outer, inner, from, end, limit)
  }

  var best: Cost = none
  for middle in all_countries {
    best = cheaper(best, plus(@shed(outer, from, middle), @shed(inner, middle, end)))
  }

  best
}

// What's left to pay for shedding `wrapper` at `end`, after a border with this rule into `to`.
fn Chart.shed_after(self, rule: Rule, to: Country, wrapper: Wrapper, end: Country) -> Cost {
  claim every limit: Int {
    is_within(result, limit) == sheds_after(self, rule, to, wrapper, end, limit)
  }

  match rule {
    :open => @shed(wrapper, to, end)
    :add(given) => @shed_both(given, wrapper, to, end)
    :remove(taken) => if taken == wrapper and to == end { 0 } else { none }
    :swap(taken, given) => if taken == wrapper { @shed(given, to, end) } else { none }
  }
}

// What's left to pay for delivering a bare gift, after a border with this rule into `to`.
fn Chart.bare_after(self, rule: Rule, to: Country) -> Cost {
  claim every limit: Int {
    is_within(result, limit) == delivers_bare_after(self, rule, to, limit)
  }

  match rule {
    :open => @bare[Int(to)]
    :add(given) => @shed_then(given, to, @bare)
    :remove(_) | :swap(_, _) => none
  }
}

fn Chart.best_shed(self, atlas: Atlas, wrapper: Wrapper, from: Country, end: Country) -> Cost {
  claim is_best_shed(atlas, self, wrapper, from, end, result)

  var best: Cost = none
  for done, to in all_countries {
    invariant every limit: Int {
      is_within(best, limit) == any tried: Country {
        Int(tried) < done and sheds_via(atlas, self, wrapper, from, tried, end, limit)
      }
    }

    rule = atlas.border(from, to) else continue
    best = cheaper(best, plus(1, @shed_after(rule, to, wrapper, end)))
  }

  best
}

fn Chart.best_bare(self, atlas: Atlas, from: Country) -> Cost {
  claim is_best_bare(atlas, self, from, result)

  if from == atlas.address { return 0 }

  var best: Cost = none
  for to in all_countries {
    rule = atlas.border(from, to) else continue
    best = cheaper(best, plus(1, @bare_after(rule, to)))
  }

  best
}

inline fn costs_by(cost_for: fn(Country) -> Cost) -> Costs {
  var costs = impossible
  for country in all_countries { costs[Int(country)] = cost_for(country) }
  costs
}

fn Chart.best_sheds(self, atlas: Atlas, wrapper: Wrapper) -> [Costs; country_count] {
  claim every from: Country, end: Country {
    is_best_shed(atlas, self, wrapper, from, end, result[Int(from)][Int(end)])
  }

  var rows = [impossible; country_count]
  for from in all_countries {
    rows[Int(from)] = costs_by(end => @best_shed(atlas, wrapper, from, end))
  }

  rows
}

// Works out each cost again, as one crossing and then what this chart says is left.
fn Chart.improved(self, atlas: Atlas) -> Chart {
  claim is_improvement(atlas, self, result)

  var shedding = @shedding
  for wrapper in all_wrappers { shedding[Int(wrapper)] = @best_sheds(atlas, wrapper) }
  Chart { shedding, bare: costs_by(from => @best_bare(atlas, from)) }
}

pub fn Guide.new(atlas: Atlas) -> Guide {
  claim result.atlas == atlas

  // Costs only fall, and each round makes at least one more of them final, so this ends.
  var chart = Chart { shedding: [[impossible; country_count]; wrapper_count], bare: impossible }
  loop {
    next = chart.improved(atlas)
    if next == chart { return Guide { atlas, chart } }
    chart = next
  }
}

// The costs of a parcel with one more layer than those that `inner` is for.
fn Chart.wrapped(self, inner: Costs, wrapper: Wrapper) -> Costs {
  claim every from: Country, limit: Int {
    is_within(result[Int(from)], limit) == sheds_then(self, wrapper, from, inner, limit)
  }

  costs_by(from => @shed_then(wrapper, from, inner))
}

fn Chart.bare_core(self) -> Core { Core { depth: 0, costs: @bare } }

// The costs of a parcel with these layers, which begin with the core's.
fn Chart.costs(self, core: Core, layers: [Wrapper]) -> Costs {
  proved require is_core(self, core, layers, 0)
  claim every from: Country, limit: Int {
    is_within(result[Int(from)], limit) == is_charted(self, from, layers, limit)
  }

  var costs = core.costs
  for depth in core.depth..layers.size { costs = @wrapped(costs, layers[depth]) }

  costs
}

// The layers that are too deep for that many crossings to reach.
fn Chart.core(self, layers: [Wrapper], crossings: Size) -> Core {
  claim is_core(self, result, layers, crossings)

  depth = max(layers.size - crossings, 0)
  Core { depth, costs: @costs(@bare_core(), layers[..depth]) }
}

// The fewest crossings that deliver the parcel, or none if nothing does.
pub fn Guide.distance(self, parcel: Parcel) -> Size? {
  claim every limit: Int {
    is_within(result, limit) == can_deliver(@atlas, parcel.at, parcel.layers, limit)
  }

  @distance_using_core(@chart.bare_core(), parcel)
}

// The same, given a core of the parcel's layers.
fn Guide.distance_using_core(self, core: Core, parcel: Parcel) -> Cost {
  proved require is_core(@chart, core, parcel.layers, 0)
  claim every limit: Int {
    is_within(result, limit) == can_deliver(@atlas, parcel.at, parcel.layers, limit)
  }

  prove every limit: Int {
    is_charted(@chart, parcel.at, parcel.layers, limit)
      == can_deliver(@atlas, parcel.at, parcel.layers, limit)
  } by {
    chart_is_exact(@atlas, @chart, parcel.at, parcel.layers, limit)
  }

  @chart.costs(core, parcel.layers)[Int(parcel.at)]
}

// The same, for the routes that begin by crossing to `to`.
fn Guide.distance_via(self, core: Core, parcel: Parcel, to: Country) -> Cost {
  proved require is_core(@chart, core, parcel.layers, 1)
  claim every limit: Int {
    is_within(result, limit) == can_deliver_via(@atlas, parcel.at, parcel.layers, to, limit)
  }

  rule = try @atlas.border(parcel.at, to)
  if not rule.admits(parcel.layers) { return none }

  var next = Parcel { at: to, layers: parcel.layers }
  rule.apply(edit next.layers)
  plus(1, @distance_using_core(core, next))
}

// The first crossing of a shortest delivery, or else why there's none to make.
pub fn Guide.hint(self, parcel: Parcel) -> Hint {
  claim is_right_hint(@atlas, parcel, result)

  @hint_using_core(@chart.core(parcel.layers, crossings: 1), parcel)
}

// The same, given a core that's too deep for the next crossing to reach.
fn Guide.hint_using_core(self, core: Core, parcel: Parcel) -> Hint {
  proved require is_core(@chart, core, parcel.layers, 1)
  claim is_right_hint(@atlas, parcel, result)

  if @atlas.is_delivered(parcel) { return :delivered }

  var best: Hint = :hopeless
  for done, to in all_countries {
    // The best so far is one of the neighbors that have been tried.
    invariant if best is :cross(chosen, _) { Int(chosen) < done }

    // None of them does better, and none before it does as well.
    invariant every tried: Country, limit: Int {
      if Int(tried) < done and can_deliver_via(@atlas, parcel.at, parcel.layers, tried, limit) {
        best is :cross(chosen, fewest)
          and (fewest < limit or (fewest == limit and Int(chosen) <= Int(tried)))
      }
    }

    crossings = @distance_via(core, parcel, to) else continue
    if not (best is :cross(_, fewest) and fewest <= crossings) { best = :cross(to, crossings) }
  }

  proof numbers_follow_the_alphabet(@atlas)
  best
}

// The crossings that hints would give one after another, up to `count` of them.
pub fn Guide.route(self, start: Parcel, count: Size) -> List<Country> {
  claim every total: Size {
    if is_shortest(@atlas, start.at, start.layers, total) {
      result.size == min(count, total) and follows_hints(@atlas, start, result, total)
    }
  }

  core = @chart.core(start.layers, crossings: count)
  var parcel = copy start, route = List<Country>()
  while route.size < count and @hint_using_core(core, parcel) is :cross(to, left) {
    // The crossings that are still to come can't reach the core either.
    invariant route.size <= count and is_core(@chart, core, parcel.layers, count - route.size)
    invariant parcel.at == country_along(start, route)
    invariant parcel.layers == layers_along(@atlas, start, route)
    invariant every total: Size {
      if is_shortest(@atlas, start.at, start.layers, total) {
        is_shortest(@atlas, parcel.at, parcel.layers, total - route.size)
          and follows_hints(@atlas, start, route, total)
      }
    }

    spec before = parcel
    rule = @atlas.border(parcel.at, to) else panic("a hint follows a border")
    rule.apply(edit parcel.layers)
    parcel.at = to
    route.push(to)
    proof leaves_one_less(@atlas, before, parcel, rule, left)
  }

  route
}
