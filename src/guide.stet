// Works out hints.
//
// A parcel can have any number of layers, so a search through its states might never end. But while
// a layer is on, nothing under it matters. So it's enough to know, for each wrapper and each two
// countries, how few crossings start in the first with that wrapper outermost, and end in the
// second as its layer comes off. The cost of a whole parcel is then found a layer at a time.
import ./atlas { Atlas, Country, Parcel, country_count }
import ./wrapping { Rule, Wrapper, wrapper_count }

// A number of crossings, or none for what can't be done.
type Cost = Size?

// A cost for each country.
type Costs = [Cost; country_count]

const impossible: Costs = [none; country_count]

data Chart {
  shedding: [[Costs; country_count]; wrapper_count],  // by wrapper, then start, then end
  bare: Costs,  // to deliver a gift that starts with no layers
}

pub type Guide { pub readonly atlas: Atlas, chart: Chart }

pub type Hint =
  | delivered
  | hopeless
  | cross(to: Country, crossings_left: Size)  // The count includes this crossing.

fn plus(first: Cost, second: Cost) -> Cost { (try first) + (try second) }

fn cheaper(first: Cost, second: Cost) -> Cost {
  min(first else return second, second else return first)
}

fn Chart.shed(self, wrapper: Wrapper, from: Country, end: Country) -> Cost {
  @shedding[Int(wrapper)][Int(from)][Int(end)]
}

// The cost of shedding a layer, and then paying what `onward` asks in the country where it came
// off.
fn Chart.shed_then(self, wrapper: Wrapper, from: Country, onward: Costs) -> Cost {
  var best: Cost = none
  for end in Country.all {
    best = cheaper(best, plus(@shed(wrapper, from, end), onward[Int(end)]))
  }

  best
}

// The cost of shedding two layers, the second of them on entering `end`.
fn Chart.shed_both(self, outer: Wrapper, inner: Wrapper, from: Country, end: Country) -> Cost {
  var best: Cost = none
  for middle in Country.all {
    best = cheaper(best, plus(@shed(outer, from, middle), @shed(inner, middle, end)))
  }

  best
}

// What's left to pay for shedding `wrapper` at `end`, after a border with this rule into `to`.
fn Chart.shed_after(self, rule: Rule, to: Country, wrapper: Wrapper, end: Country) -> Cost {
  match rule {
    :open => @shed(wrapper, to, end)
    :add(given) => @shed_both(given, wrapper, to, end)
    :remove(taken) => if taken == wrapper and to == end { 0 } else { none }
    :swap(taken, given) => if taken == wrapper { @shed(given, to, end) } else { none }
  }
}

// What's left to pay for delivering a bare gift, after a border with this rule into `to`.
fn Chart.bare_after(self, rule: Rule, to: Country) -> Cost {
  match rule {
    :open => @bare[Int(to)]
    :add(given) => @shed_then(given, to, @bare)
    :remove(_) | :swap(_, _) => none
  }
}

fn Chart.best_shed(self, atlas: Atlas, wrapper: Wrapper, from: Country, end: Country) -> Cost {
  var best: Cost = none
  for to in Country.all {
    rule = atlas.border(from, to) else continue
    best = cheaper(best, plus(1, @shed_after(rule, to, wrapper, end)))
  }

  best
}

fn Chart.best_bare(self, atlas: Atlas, from: Country) -> Cost {
  if from == atlas.address { return 0 }

  var best: Cost = none
  for to in Country.all {
    rule = atlas.border(from, to) else continue
    best = cheaper(best, plus(1, @bare_after(rule, to)))
  }

  best
}

// Works out each cost again, as one crossing and then what this chart says is left.
fn Chart.improved(self, atlas: Atlas) -> Chart {
  var next = self
  for from in Country.all {
    next.bare[Int(from)] = @best_bare(atlas, from)
    for wrapper in Wrapper.all {
      for end in Country.all {
        next.shedding[Int(wrapper)][Int(from)][Int(end)] = @best_shed(atlas, wrapper, from, end)
      }
    }
  }

  next
}

pub fn Guide.new(atlas: Atlas) -> Guide {
  // Costs only fall, and each round makes at least one more of them final, so this ends.
  var chart = Chart { shedding: [[impossible; country_count]; wrapper_count], bare: impossible }
  loop {
    next = chart.improved(atlas)
    if next == chart { return Guide { atlas, chart } }
    chart = next
  }
}

// The costs of a parcel with one more layer than those that `inner` is for.
fn Chart.wrapped(self, inner: Costs, wrapper: Wrapper) -> Costs {
  var costs = impossible
  for from in Country.all { costs[Int(from)] = @shed_then(wrapper, from, inner) }
  costs
}

// The fewest crossings that deliver the parcel, or none if nothing does.
pub fn Guide.distance(self, parcel: Parcel) -> Size? {
  var costs = @chart.bare
  for wrapper in parcel.layers { costs = @chart.wrapped(costs, wrapper) }
  costs[Int(parcel.at)]
}

// The same, for the routes that begin by crossing to `to`.
fn Guide.distance_via(self, parcel: Parcel, to: Country) -> Cost {
  rule = try @atlas.border(parcel.at, to)
  if not rule.admits(parcel.layers) { return none }

  var next = Parcel { at: to, layers: parcel.layers }
  rule.apply(edit next.layers)
  plus(1, @distance(next))
}

pub fn Guide.hint(self, parcel: Parcel) -> Hint {
  if @atlas.is_delivered(parcel) { return :delivered }

  var best: Hint = :hopeless
  for to in Country.all {
    crossings = @distance_via(parcel, to) else continue
    if not (best is :cross(_, fewest) and fewest <= crossings) { best = :cross(to, crossings) }
  }

  best
}
