// Why a country's whole name, and the word that's given for it, both mean that country.
part of country_word

// In the alphabet, a whole name comes before the longer ones that start with it.
proof fn whole_name_comes_first(word: Str, legend: Legend, matches: [Country]) {
  require every named: Country {
    if is_whole_name(word, named, legend) { matches.has(named) }
  }

  require every other in matches {
    Int(other) < legend.countries.size
      and legend.country_name_or_empty(other).lower_ascii().starts_with(word.lower_ascii())
  }

  require every other in matches { Int(matches[0]) <= Int(other) }
  claim every named: Country {
    if is_whole_name(word, named, legend) { matches.first() == named }
  }
}

// The word that's given for a country means that country, unless its name is a command, which no
// puzzle allows. This is about one word. That a long hint prints these words, and that `parse`
// reads its whole line back, is only tested.
// Nothing calls this. It exists to be proved, and `claim result` says that it always returns true.
pub fn word_goes_there(wanted: Country, legend: Legend) -> Bool {
  require Int(wanted) < legend.countries.size, not is_keyword(legend.country_name(wanted))
  claim result

  meant = meaning(word_for(wanted, legend), legend) catch _ { return false }
  meant == wanted
}
