// Why a chart that can't be improved gives the true cost of every parcel.
//
// The chart's cost for any parcel is one more than its cost after the best first crossing
// (`one_crossing`). The true cost obeys the same rule, so by induction on the length of a route the
// two are equal (`chart_is_exact`). How the chart was found doesn't matter.
//
// After that come the rules about ties, and about hints that follow one another.
part of guide

proof fn more_is_enough(chart: Chart, at: Country, layers: [Wrapper], limit: Int, more: Int) {
  require limit <= more
  claim if is_charted(chart, at, layers, limit) { is_charted(chart, at, layers, more) }
  decreases layers.size

  if layers.last() is some(outermost) {
    under = layers[..layers.size - 1]
    prove every end: Country {
      if chart.shed(outermost, at, end) is some(spent)
          and is_charted(chart, end, under, limit - spent) {
        is_charted(chart, end, under, more - spent)
      }
    } by {
      if chart.shed(outermost, at, end) is some(spent) {
        more_is_enough(chart, end, under, limit - spent, more - spent)
      }
    }
  }
}

// A way to shed one layer, and a way to deliver what's under it, make a way to deliver both.
proof fn add_layer(
  chart: Chart,
  at: Country,
  under: [Wrapper],
  outermost: Wrapper,
  end: Country,
  spent: Int,
  limit: Int,
) {
  require is_within(chart.shed(outermost, at, end), spent),
    is_charted(chart, end, under, limit - spent)
  claim is_charted(chart, at, under + [outermost], limit)

  if chart.shed(outermost, at, end) is some(least) {
    more_is_enough(chart, end, under, limit - spent, limit - least)
  }
}

// Where the chart's best way to deliver `under + [outermost]` sheds that layer, and at what cost.
// It only picks values for the lemmas below, and so no claim of the code names it.
spec fn first_leg(
  chart: Chart,
  at: Country,
  under: [Wrapper],
  outermost: Wrapper,
  limit: Int,
) -> (Country, Int) {
  require is_charted(chart, at, under + [outermost], limit)
  claim chart.shed(outermost, at, result.0) is some(spent) and spent == result.1
  claim is_charted(chart, result.0, under, limit - result.1)

  prove (under + [outermost])[..under.size] == under

  end = all_countries.first_where(
    end => chart.shed(outermost, at, end) is some(spent)
      and is_charted(chart, end, under, limit - spent)
  ) else at
  (end, chart.shed(outermost, at, end) else 0)
}

// A way to shed the outermost layer after a border, and a way on from there, make one delivery.
proof fn join_after(
  chart: Chart,
  rule: Rule,
  to: Country,
  under: [Wrapper],
  outermost: Wrapper,
  end: Country,
  spent: Int,
  limit: Int,
) {
  require sheds_after(chart, rule, to, outermost, end, spent)
  require is_charted(chart, end, under, limit - spent)
  claim is_admitted(rule, under + [outermost])
  claim is_charted(chart, to, rewrapped(rule, under + [outermost]), limit)

  match rule {
    :open => add_layer(chart, to, under, outermost, end, spent, limit)
    :remove(_) => more_is_enough(chart, end, under, limit - spent, limit)
    :swap(_, given) => add_layer(chart, to, under, given, end, spent, limit)
    :add(given) => prove every middle: Country {
      if chart.shed(given, to, middle) is some(first)
          and is_within(chart.shed(outermost, middle, end), spent - first) {
        is_charted(chart, to, under + [outermost] + [given], limit)
      }
    } by {
      if chart.shed(given, to, middle) is some(first)
          and is_within(chart.shed(outermost, middle, end), spent - first) {
        add_layer(chart, middle, under, outermost, end, spent - first, limit - first)
        add_layer(chart, to, under + [outermost], given, middle, first, limit)
      }
    }
  }
}

// The chart's cost for a wrapped parcel is met by some first crossing.
proof fn has_first_crossing(
  atlas: Atlas,
  chart: Chart,
  at: Country,
  under: [Wrapper],
  outermost: Wrapper,
  limit: Int,
) {
  require is_improvement(atlas, chart, chart), is_charted(chart, at, under + [outermost], limit)
  claim any to: Country {
    is_charted_via(atlas, chart, at, under + [outermost], to, limit)
  }

  (end, spent) = first_leg(chart, at, under, outermost, limit)
  prove is_best_shed(atlas, chart, outermost, at, end, chart.shed(outermost, at, end))
  if all_countries.first_where(to => sheds_via(atlas, chart, outermost, at, to, end, spent))
        is some(to)
      and atlas.border(at, to) is some(rule) {
    join_after(chart, rule, to, under, outermost, end, spent - 1, limit - 1)
  }
}

proof fn shed_by_crossing(
  atlas: Atlas,
  chart: Chart,
  at: Country,
  under: [Wrapper],
  outermost: Wrapper,
  to: Country,
  end: Country,
  spent: Int,
  limit: Int,
) {
  require is_improvement(atlas, chart, chart), 0 <= spent <= Int.max_value()
  require sheds_via(atlas, chart, outermost, at, to, end, spent),
    is_charted(chart, end, under, limit - spent)
  claim is_charted(chart, at, under + [outermost], limit)

  add_layer(chart, at, under, outermost, end, spent, limit)
}

// No first crossing beats the chart's cost for a wrapped parcel.
proof fn no_better_crossing(
  atlas: Atlas,
  chart: Chart,
  at: Country,
  under: [Wrapper],
  outermost: Wrapper,
  to: Country,
  limit: Int,
) {
  require is_improvement(atlas, chart, chart),
    is_charted_via(atlas, chart, at, under + [outermost], to, limit)
  claim is_charted(chart, at, under + [outermost], limit)

  if atlas.border(at, to) is some(rule) {
    match rule {
      :open => {
        (end, spent) = first_leg(chart, to, under, outermost, limit - 1)
        shed_by_crossing(atlas, chart, at, under, outermost, to, end, 1 + spent, limit)
      }
      :add(given) => {
        (middle, first) = first_leg(chart, to, under + [outermost], given, limit - 1)
        (end, second) = first_leg(chart, middle, under, outermost, limit - 1 - first)
        shed_by_crossing(atlas, chart, at, under, outermost, to, end, 1 + first + second, limit)
      }
      :remove(_) => shed_by_crossing(atlas, chart, at, under, outermost, to, to, 1, limit)
      :swap(_, given) => {
        (end, spent) = first_leg(chart, to, under, given, limit - 1)
        shed_by_crossing(atlas, chart, at, under, outermost, to, end, 1 + spent, limit)
      }
    }
  }
}

proof fn one_crossing(atlas: Atlas, chart: Chart, at: Country, layers: [Wrapper], limit: Int) {
  require is_improvement(atlas, chart, chart), 0 <= limit <= Int.max_value()
  claim is_charted(chart, at, layers, limit)
    == ((at == atlas.address and layers.size == 0)
      or any to: Country { is_charted_via(atlas, chart, at, layers, to, limit) })

  if layers.last() is some(outermost) {
    under = layers[..layers.size - 1]
    if is_charted(chart, at, layers, limit) {
      has_first_crossing(atlas, chart, at, under, outermost, limit)
    }

    if all_countries.first_where(to => is_charted_via(atlas, chart, at, layers, to, limit))
        is some(to) {
      no_better_crossing(atlas, chart, at, under, outermost, to, limit)
    }
  } else {
    prove every to: Country {
      is_charted_via(atlas, chart, at, layers, to, limit)
        == (atlas.border(at, to) is some(rule) and delivers_bare_after(chart, rule, to, limit - 1))
    }
  }
}

proof fn chart_is_exact(atlas: Atlas, chart: Chart, at: Country, layers: [Wrapper], limit: Int) {
  require is_improvement(atlas, chart, chart), limit <= Int.max_value()
  claim is_charted(chart, at, layers, limit) == can_deliver(atlas, at, layers, limit)
  decreases max(limit + 1, 0)

  if limit >= 0 {
    one_crossing(atlas, chart, at, layers, limit)
    prove every to: Country {
      if atlas.border(at, to) is some(rule) {
        is_charted(chart, to, rewrapped(rule, layers), limit - 1)
          == can_deliver(atlas, to, rewrapped(rule, layers), limit - 1)
      }
    } by {
      if atlas.border(at, to) is some(rule) {
        chart_is_exact(atlas, chart, to, rewrapped(rule, layers), limit - 1)
      }
    }
  }
}

// Trying the neighbors by number settles a tie by the alphabet.
proof fn numbers_follow_the_alphabet(atlas: Atlas) {
  claim every first: Country, second: Country {
    if Int(first) <= Int(second) < atlas.legend.countries.size { atlas.is_in_order(first, second) }
  }
}

// The first crossing of a shortest delivery leaves a shortest one that's one crossing shorter.
proof fn leaves_one_less(atlas: Atlas, before: Parcel, after: Parcel, rule: Rule, left: Size) {
  require is_shortest(atlas, before.at, before.layers, left),
    atlas.border(before.at, after.at) == rule
  require can_deliver_via(atlas, before.at, before.layers, after.at, left)
  require after.layers == rewrapped(rule, before.layers)
  claim is_shortest(atlas, after.at, after.layers, left - 1)

  prove every limit: Int {
    if limit < left - 1 { not can_deliver(atlas, after.at, after.layers, limit) }
  } by {
    if limit < left - 1 {
      prove not can_deliver(atlas, before.at, before.layers, limit + 1)
    }
  }
}

// From the same stop, a longer hint begins with the crossings of a shorter one.
// Nothing calls this. It exists to be proved.
pub proof fn longer_begins_with_shorter(
  atlas: Atlas,
  start: Parcel,
  shorter: [Country],
  longer: [Country],
  total: Int,
) {
  require follows_hints(atlas, start, shorter, total), follows_hints(atlas, start, longer, total)
  require shorter.size <= longer.size
  claim shorter == longer[..shorter.size]
  decreases longer.size

  if shorter.size > 0 {
    earlier = shorter[..min(shorter.size, longer.size - 1)]
    longer_begins_with_shorter(atlas, start, earlier, longer[..longer.size - 1], total)
  }
}

// A player who follows a hint is never turned back, stranded or led in a circle: the crossing is
// allowed, and the next hint's count is one less, down to the delivery.
// Nothing calls this. It exists to be proved, and `claim result` says that it always returns true.
pub fn hints_lead_home(guide: Guide, take trip: Trip) -> Bool {
  require trip.atlas == guide.atlas
  claim result

  :cross(to, crossings) = guide.hint(trip.parcel) else return true
  spec before = trip.parcel
  _ = trip.cross(to) catch _ { return false }

  next = guide.hint(trip.parcel)
  spec left = if next is :cross(_, count) { count } else { 0 }
  prove can_deliver(guide.atlas, before.at, before.layers, left + 1)
  match next {
    :delivered => crossings == 1
    :hopeless => false
    :cross(_, count) => count == crossings - 1
  }
}
