// Finds the country that a typed word means, and the word to type for a country.
part country_word_proof

import ./atlas { Country, Legend, all_countries }
import ./keyword { is_keyword, keyword }

// Why a word means no country.
pub type Mismatch = command | unknown | ambiguous(matches: List<Country>)

// A command word wins, then a whole name, and then a start that only one name has. The word has to
// be in lower case.
pub fn meaning(word: Str, legend: Legend) -> Country {
  // A whole name that isn't a command means that country, whatever the others are called.
  claim every named: Country {
    if keyword(word) is none and is_whole_name(word, named, legend) { succeeds and result == named }
  }

  if keyword(word) is not none { fail Mismatch.command }

  matches = starting_with(word, legend)
  first = matches.first() else fail Mismatch.unknown
  if matches.size == 1 or legend.country_name(first).size == word.size { return first }

  fail Mismatch.ambiguous(matches)
}

// The countries whose names start with the word, in the order of the alphabet.
fn starting_with(word: Str, legend: Legend) -> List<Country> {
  claim every named: Country {
    if is_whole_name(word, named, legend) { result.first() == named }
  }

  matches = all_countries[..legend.countries.size].filter(
    country => legend.country_name(country).first_bytes(word.size).bytes.equals_no_case_ascii(word)
  )
  proof whole_name_comes_first(word, legend, matches)
  matches
}

spec fn is_whole_name(word: [u8], country: Country, legend: Legend) -> Bool {
  Int(country) < legend.countries.size
    and word == legend.country_name_or_empty(country).lower_ascii()
}

// Whether the word is that country's initial or its whole name, in lower case.
pub spec fn is_word_for(word: [u8], country: Country, legend: Legend) -> Bool {
  name = legend.country_name_or_empty(country).lower_ascii()
  word == name or word == name.first_bytes(1)
}

// What to type to go to a country: its initial, or its whole name if the initial wouldn't do. In a
// loaded puzzle, an initial may be shared, be a command, or be another country's whole name.
pub fn word_for(wanted: Country, legend: Legend) -> Text {
  claim is_word_for(result, wanted, legend)

  name = legend.country_name(wanted).lower_ascii()
  initial = name.first_bytes(1)
  meant = meaning(initial, legend) catch _ { return name }
  if meant == wanted { initial } else { name }
}
