// Reads one line from the player.
import printf
import system
import ./atlas { Country, Legend, all_countries }

pub type Positive = Int where it >= 1

const longest_hint = 50

pub type HintLength = Int where 1 <= it <= longest_hint

pub type Command =
  | go(route: List<Country>)
  | hint(length: HintLength?)
  | undo(count: Positive)
  | restart
  | look
  | layers
  | map
  | list
  | play(number: Int)
  | next
  | surprise(number: Int?)
  | load(file: Text)
  | export(file: Text?)
  | help
  | quit

pub type Misread { pub readonly message: Text }

const separators = ascii_set(" \t\r,")

pub fn parse(line: [u8], legend: Legend) -> Command {
  lower = line.utf8_lossy().lower_ascii()
  words = lower.split_in(separators).filter(word => not word.is_empty())
  first = words.first() else return :look
  rest = words[1..]
  opening = keyword(first) else return :go(route(words, legend))

  // A number isn't taken from the words, since it may have commas of its own.
  numeral = lower.trim_chars(separators).trim_prefix(first).trim_chars(separators)
  match opening {
    :alone(command) => {
      if not rest.is_empty() {
        fail Misread { message: "Type \"{first}\" on a line by itself." }
      }

      command
    }
    :hint => :hint(if rest.is_empty() { none } else { hint_length(numeral) })
    :undo => :undo(if rest.is_empty() { 1 } else { number(numeral, example: "undo 3") })
    :play => :play(number(numeral, example: "play 2"))
    :surprise =>
      :surprise(if rest.is_empty() { none } else { number(numeral, example: "surprise 42") })
    :go => :go(route(rest, legend))
    :load => {
      file = file_after(first, line)
        else fail Misread { message: "Load what? Name a file, as in \"load pie.txt\"." }
      :load(file)
    }
    :export => :export(file_after(first, line))
  }
}

// The rest of the line, byte for byte, so that it names the right file even if it isn't UTF-8.
fn file_after(first: Str, line: [u8]) -> Text? {
  rest = line[line.skip(0, separators) + first.size..]
  if rest.starts_with(",") {
    fail Misread { message: "Put a space after \"{first}\", not a comma." }
  }

  if rest.trim().is_empty() { none } else { system.decode_file_name(rest.trim()) }
}

// A word that begins a command. It's either the whole command, or other words may follow it.
type Keyword = alone(Command) | hint | undo | play | surprise | go | load | export

table keyword(word: Str) -> Keyword? {
  "hint" or "h"           => :hint
  "restart"               => :alone(:restart)
  "look"                  => :alone(:look)
  "layers" or "l"         => :alone(:layers)
  "map" or "m"            => :alone(:map)
  "list"                  => :alone(:list)
  "next" or "n"           => :alone(:next)
  "export"                => :export
  "help" or "?"           => :alone(:help)
  "quit" or "exit" or "q" => :alone(:quit)
  "undo" or "u"           => :undo
  "play"                  => :play
  "surprise"              => :surprise
  "go"                    => :go
  "load"                  => :load
  else                    => none
}

pub fn is_keyword(word: Str) -> Bool { keyword(word.lower_ascii()) is not none }

// Returns none unless any commas are just where the game would put them in a count.
fn without_commas(numeral: Str) -> Text? {
  (lead, some(rest)) = numeral.trim_prefix("+").cut(',') else return numeral
  is_grouped = 1 <= lead.size <= 3
    and not lead.starts_with("0")
    and rest.split(',').all(group => group.size == 3)
  if is_grouped { numeral.replace(",", "") } else { none }
}

fn number(numeral: Str, example: Str) -> Positive {
  wrong = Misread { message: "That takes one whole number from 1 up, as in \"{example}\"." }
  digits = without_commas(numeral) else fail wrong
  value = digits.parse_int() catch e {
    if e is :malformed or digits.starts_with("-") { fail wrong }
    fail Misread { message: "That number is too large." }
  }

  Positive.of(value) else fail wrong
}

fn hint_length(numeral: Str) -> HintLength {
  wrong = Misread {
    message: "That takes one whole number from 1 to {longest_hint}, as in \"hint 5\".",
  }

  digits = without_commas(numeral) else fail wrong
  value = digits.to_int() else fail wrong
  HintLength.of(value) else fail wrong
}

fn route(words: [Str], legend: Legend) -> List<Country> {
  if words.is_empty() {
    example = legend.country_name(legend.example)
    fail Misread { message: "Go where? Name a country, as in \"go {example}\"." }
  }

  words.map(word => country(word, legend))
}

// A command word wins, then a whole name, and then a start that only one name has.
fn country(word: Str, legend: Legend) -> Country {
  // A whole name that isn't a command means that country, whatever the others are called.
  claim every named: Country {
    if Int(named) < legend.countries.size
        and keyword(word) is none
        and word == legend.country_name_or_empty(named).lower_ascii() {
      succeeds and result == named
    }
  }

  if keyword(word) is not none {
    fail Misread { message: "\"{word}\" is a command. Start a new line for it." }
  }

  matches = all_countries[..legend.countries.size].filter(
    country => legend.country_name(country).first_bytes(word.size).bytes.equals_no_case_ascii(word)
  )
  prove every named: Country {
    if Int(named) < legend.countries.size
        and word == legend.country_name_or_empty(named).lower_ascii() {
      matches.has(named)
    }
  }

  prove every other in matches {
    Int(other) < legend.countries.size
      and legend.country_name_or_empty(other).lower_ascii().starts_with(word.lower_ascii())
  }

  prove every other in matches { Int(matches[0]) <= Int(other) }
  first = matches.first() else fail Misread {
    message: "No country or command is called \"{printf.replace_control_chars(word)}\". Try \"help\".",
  }

  // In the alphabet, a whole name comes before the longer ones that start with it.
  proof less_past(legend.country_name_or_empty(first).lower_ascii(), word.lower_ascii(), word.size)
  prove every named: Country {
    if Int(named) < legend.countries.size
        and word == legend.country_name_or_empty(named).lower_ascii() {
      first == named
    }
  }

  if matches.size == 1 or legend.country_name(first).size == word.size { return first }

  names = matches.map(country => legend.country_name(country)).join(" or ")
  fail Misread { message: "\"{word}\" could be {names}. Type more of it." }
}

// Whether the word is that country's initial or its whole name, in lower case.
pub spec fn is_word_for(word: [u8], country: Country, legend: Legend) -> Bool {
  name = legend.country_name_or_empty(country).lower_ascii()
  word == name or word == name.first_bytes(1)
}

// What to type to go to a country: its initial, or its whole name if the initial wouldn't do. In a
// loaded puzzle, an initial may be shared, be a command, or be another country's whole name.
pub fn word_for(wanted: Country, legend: Legend) -> Text {
  claim is_word_for(result, wanted, legend)

  name = legend.country_name(wanted).lower_ascii()
  initial = name.first_bytes(1)
  meant = country(initial, legend) catch _ { return name }
  if meant == wanted { initial } else { name }
}

// Typing a country's word goes to that country. No country's whole name is a command.
pub fn word_goes_there(wanted: Country, legend: Legend) -> Bool {
  require Int(wanted) < legend.countries.size, not is_keyword(legend.country_name(wanted))
  claim result

  meant = country(word_for(wanted, legend), legend) catch _ { return false }
  meant == wanted
}
