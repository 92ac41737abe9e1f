import ./stock { ambry, bobbin, cruet, doily, felt, oilcloth, paper }

const post_road = Atlas(stock.legend, cruet, [
  (ambry, bobbin, :add(paper)),
  (ambry, doily, :remove(felt)),
  (bobbin, ambry, :swap(paper, felt)),
  (bobbin, cruet, :open),
  (cruet, bobbin, :add(oilcloth)),
  (doily, cruet, :open),
])

fn trip_through(route: [Country]) -> Trip {
  var trip = Trip(post_road, Parcel { at: ambry })
  for country in route { _ = trip.cross(country) }
  trip
}

test "a delivery needs both the address and a bare gift" {
  expect trip_through([bobbin, ambry, doily, cruet]).is_delivered()
  expect not trip_through([bobbin, ambry, doily]).is_delivered()
  expect not trip_through([bobbin, cruet]).is_delivered()
}

test "a refusal says why" {
  expect trip_through([cruet]) fails :no_border
  expect trip_through([bobbin, ambry, doily, ambry]) fails :no_border
  expect trip_through([doily]) fails :needs(felt)
  expect trip_through([bobbin, cruet, bobbin, ambry]) fails :needs(paper)
  expect trip_through([bobbin, ambry, doily, cruet, bobbin]) fails :already_delivered
}

test "undo retraces any walk" (choices: List<Bool>) {
  var trip = trip_through([]), parcels = List<Parcel>()
  for choice in choices {
    exits = post_road.exits(trip.parcel.at)
    before = trip.parcel
    _ = trip.cross(exits[if choice { 0 } else { exits.size - 1 }].0) catch _ { continue }
    parcels.push(before)
  }

  for parcel in parcels.reversed() {
    trip.undo()
    expect trip.parcel == parcel
  }

  expect trip.length() == 0
}

test "undoing several crossings gives the trip that stopped there" {
  route: List<Country> = [bobbin, ambry, doily, cruet]
  count = each(0..=4)
  var trip = trip_through(route)
  trip.undo(count)
  expect trip == trip_through(route[..4 - count])
}
