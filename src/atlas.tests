test "a border leads one way, and exits come in the order of the alphabet" {
  atlas = Atlas(:cruet, [(:bobbin, :cruet, :open), (:bobbin, :ambry, :add(:felt))])
  expect atlas.exits(:bobbin) == [(:ambry, :add(:felt)), (:cruet, :open)]
  expect atlas.exits(:ambry) == [] and atlas.exits(:cruet) == []
}

test "each country's title is the name that's typed, and they're in the order of the alphabet" {
  expect Country.all.all(country => country.title.lower_ascii() == country.name)
  expect Country.all.map(country => country.title).is_sorted()
}
