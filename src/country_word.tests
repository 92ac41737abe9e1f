// These type whole lines, so that they cover what the player is told too.
import random
import ./command { parse, typed }
import ./stock

test "every start of a country's name means that country, and no command" {
  country = each(all_countries)
  name = stock.legend.country_name(country)
  for size in 1..=name.size { expect typed(name.first_bytes(size)) == :go([country]) }
}

fn legend_of(countries: [Text]) -> Legend { Legend { countries, wrappers: [], example: 0 } }

const harbors = legend_of(["deWitt", "Helper", "Market", "Port", "PORTLY", "Portugal"])

// The name of the country that a word means there, or else what the player is told.
fn answer(word: Str) -> Text {
  command = parse("go {word}", harbors) catch e { return e.message }
  :go([country]) = command else panic("one word names one country")
  harbors.country_name(country)
}

test "a whole name wins, and then a start that only one name has" {
  expect answer(each("port", "PORT")) == "Port"
  expect answer(each("portl", "Portly")) == "PORTLY"
  expect answer(each("d", "DEW")) == "deWitt"
}

test "a command word wins over the start of a name" {
  expect parse("m", harbors) == :map and parse("help", harbors) == :help
  expect answer("m") == "\"m\" is a command. Start a new line for it."
  expect answer("ma") == "Market" and answer("helpe") == "Helper"
}

test "a shared start refuses the whole line, and lists every match" {
  expect answer("d Por d") == "\"por\" could be Port or PORTLY or Portugal. Type more of it."
}

test "only the puzzle's own countries can be named" {
  word = each("ambry", "ports", "dé")
  expect answer(word) == "No country or command is called \"{word}\". Try \"help\"."
}

fn words_for(legend: Legend) -> Text {
  all_countries[..legend.countries.size].map(country => word_for(country, legend)).join(" ")
}

test "a country's word is its initial, unless that's shared, a command or another country" {
  expect words_for(stock.legend) == "a b c d e f g k t w"
  expect words_for(harbors) == "d helper market port portly portugal"
  expect words_for(legend_of(["A", "Ash", "Quay", "Z"])) == "a ash quay z"
}

test "typing a country's word goes there, whatever the others are called" (seed: u32) {
  var rng = random.new(seed)
  names = List.filled_by(rng.between(1, 10), _ => {
    List.filled_by(rng.between(1, 3), _ => ["a", "B", "g", "H", "m", "O"][rng.below(6)]).join("")
  })

  var countries = names.filter(name => not is_keyword(name)).sorted_by(name => name.lower_ascii())
  countries.dedup_by(name => name.lower_ascii())
  legend = legend_of(countries)
  for country in all_countries[..countries.size] {
    expect parse(word_for(country, legend), legend) == :go([country])
  }
}
