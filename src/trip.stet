// One parcel's journey across an atlas, which can be taken back a crossing at a time.
import ./atlas { Atlas, Country, Parcel, can_deliver }
import ./wrapping { Rule, Wrapper, is_admitted, rewrapped }

pub type Refusal = already_delivered | no_border | needs(Wrapper)

pub data Crossing { from: Country, to: Country, rule: Rule }

pub type Trip {
  pub readonly atlas: Atlas,
  pub readonly start: Parcel,
  pub readonly parcel: Parcel,
  pub readonly crossings: List<Crossing>,
}
  // The parcel is just what its crossings have made of it, and each of them was allowed.
  claim is_allowed(@atlas, @start, @crossings)
  claim @parcel.at == country_after(@start, @crossings)
  claim @parcel.layers == layers_after(@start, @crossings)

spec fn country_after(start: Parcel, crossings: [Crossing]) -> Country {
  last = crossings.last() else return start.at
  last.to
}

pub spec fn layers_after(start: Parcel, crossings: [Crossing]) -> [Wrapper] {
  last = crossings.last() else return start.layers
  rewrapped(last.rule, layers_after(start, crossings[..crossings.size - 1]))
}

spec fn is_allowed(atlas: Atlas, start: Parcel, crossings: [Crossing]) -> Bool {
  last = crossings.last() else return true
  earlier = crossings[..crossings.size - 1]
  is_allowed(atlas, start, earlier)
    and last.from == country_after(start, earlier)
    and not (last.from == atlas.address and layers_after(start, earlier).size == 0)
    and atlas.border(last.from, last.to) == last.rule
    and is_admitted(last.rule, layers_after(start, earlier))
}

// Where the parcel was at a stop, and what it had on. Stop 0 is the start.
pub spec fn Trip.country_at(self, stop: Int) -> Country {
  country_after(@start, @crossings.first_items(max(stop, 0)))
}

pub spec fn Trip.layers_at(self, stop: Int) -> [Wrapper] {
  layers_after(@start, @crossings.first_items(max(stop, 0)))
}

pub spec fn Trip.could_deliver(self, stop: Int, limit: Int) -> Bool {
  can_deliver(@atlas, @country_at(stop), @layers_at(stop), limit)
}

// Whether a delivery was left at this stop, and at none since.
pub spec fn Trip.is_last_chance(self, stop: Int) -> Bool {
  opaque

  0 <= stop < @length()
    and (any limit: Size { @could_deliver(stop, limit) })
    and every later in stop + 1..=@length() {
      every limit: Size { not @could_deliver(later, limit) }
    }
}

// Whether `later` is this same trip, with any number of further crossings.
pub spec fn Trip.leads_to(self, later: Trip) -> Bool {
  @atlas == later.atlas and @start == later.start and @crossings.is_prefix_of(later.crossings)
}

pub spec fn Trip.can_cross(self, to: Country) -> Bool {
  not @is_delivered()
    and @atlas.border(@parcel.at, to) is some(rule)
    and is_admitted(rule, @parcel.layers)
}

pub fn Trip.new(atlas: Atlas, start: Parcel) -> Trip {
  claim result.atlas == atlas and result.start == start
  claim result.parcel == start and result.length() == 0

  Trip { atlas, start, parcel: start, crossings: [] }
}

pub fn Trip.length(self) -> Size { @crossings.size }

pub fn Trip.is_delivered(self) -> Bool { @atlas.is_delivered(@parcel) }

// Takes the parcel to a neighbor, and returns the rule of the border that it crossed.
pub fn Trip.cross(edit self, to: Country) -> Rule {
  claim succeeds == (old self).can_cross(to)
  claim if succeeds { @atlas.border(old @parcel.at, to) == result }
  claim if succeeds {
    @parcel.at == to and @parcel.layers == rewrapped(result, old @parcel.layers)
  }

  claim @atlas == old @atlas and @start == old @start
  claim if succeeds {
    @crossings == old @crossings + [Crossing { from: old @parcel.at, to, rule: result }]
  }

  claim if fails { identical(self, old self) }

  if @is_delivered() { fail Refusal.already_delivered }
  rule = @atlas.border(@parcel.at, to) else fail Refusal.no_border
  if rule.demand() is some(wrapper) and not rule.admits(@parcel.layers) {
    fail Refusal.needs(wrapper)
  }

  @crossings.push(Crossing { from: @parcel.at, to, rule })
  rule.apply(edit @parcel.layers)
  @parcel.at = to
  rule
}

// Takes back the last `count` crossings.
pub fn Trip.undo(edit self, count: Size = 1) {
  require count <= @length()
  claim @leads_to(old self) and @length() == (old self).length() - count
  claim @parcel.at == (old self).country_at(@length())
  claim @parcel.layers == (old self).layers_at(@length())

  for undone in 0..count {
    invariant @leads_to(old self) and @length() == (old self).length() - undone

    @step_back()
  }
}

fn Trip.step_back(edit self) {
  require @length() > 0
  claim @crossings == (old @crossings)[..old @crossings.size - 1]
  claim @atlas == old @atlas and @start == old @start

  last = @crossings.pop() else panic("there's a crossing to undo")

  // The inverse rule always admits what the crossing left, and gives back what was there before.
  proof wrapping.inverse_restores(last.rule, layers_after(@start, @crossings))
  last.rule.inverse().apply(edit @parcel.layers)
  @parcel.at = last.from
}

// A delivery from a later stop is one from an earlier stop too, by way of the crossings between.
pub proof fn hope_reaches_back(trip: Trip, earlier: Int, later: Int, limit: Int) {
  require 0 <= earlier <= later <= trip.length(), trip.could_deliver(later, limit)
  claim trip.could_deliver(earlier, limit + later - earlier)
  decreases later

  if earlier < later {
    start_is_allowed(trip.atlas, trip.start, trip.crossings, later)
    hope_reaches_back(trip, earlier, later - 1, limit + 1)
  }
}

proof fn start_is_allowed(atlas: Atlas, start: Parcel, crossings: [Crossing], count: Int) {
  require is_allowed(atlas, start, crossings), 0 <= count <= crossings.size
  claim is_allowed(atlas, start, crossings[..count])
}
