// Reads one line from the player.
import printf
import system
import ./atlas { Country, Legend }
import ./country_word { Mismatch }
import ./keyword { keyword }

pub type Positive = Int where it >= 1

const longest_hint = 50

pub type HintLength = Int where 1 <= it <= longest_hint

pub type Command =
  | go(route: List<Country>)
  | hint(length: HintLength?)
  | undo(count: Positive)
  | restart
  | look
  | layers
  | map
  | list
  | play(number: Int)
  | next
  | surprise(number: Int?)
  | load(file: Text)
  | export(file: Text?)
  | help
  | quit

pub type Misread { pub readonly message: Text }

const separators = ascii_set(" \t\r,")

pub fn parse(line: [u8], legend: Legend) -> Command {
  lower = line.utf8_lossy().lower_ascii()
  words = lower.split_in(separators).filter(word => not word.is_empty())
  first = words.first() else return :look
  rest = words[1..]
  opening = keyword(first) else return :go(route(words, legend))

  // A number isn't taken from the words, since it may have commas of its own.
  numeral = lower.trim_chars(separators).trim_prefix(first).trim_chars(separators)
  match opening {
    :restart => alone(:restart, first, rest)
    :look => alone(:look, first, rest)
    :layers => alone(:layers, first, rest)
    :map => alone(:map, first, rest)
    :list => alone(:list, first, rest)
    :next => alone(:next, first, rest)
    :help => alone(:help, first, rest)
    :quit => alone(:quit, first, rest)
    :hint => :hint(if rest.is_empty() { none } else { hint_length(numeral) })
    :undo => :undo(if rest.is_empty() { 1 } else { number(numeral, example: "undo 3") })
    :play => :play(number(numeral, example: "play 2"))
    :surprise =>
      :surprise(if rest.is_empty() { none } else { number(numeral, example: "surprise 42") })
    :go => :go(route(rest, legend))
    :load => {
      file = file_after(first, line)
        else fail Misread { message: "Load what? Name a file, as in \"load pie.txt\"." }
      :load(file)
    }
    :export => :export(file_after(first, line))
  }
}

fn alone(take command: Command, first: Str, rest: [Str]) -> Command {
  if not rest.is_empty() {
    fail Misread { message: "Type \"{first}\" on a line by itself." }
  }

  command
}

// The rest of the line, byte for byte, so that it names the right file even if it isn't UTF-8.
fn file_after(first: Str, line: [u8]) -> Text? {
  rest = line[line.skip(0, separators) + first.size..]
  if rest.starts_with(",") {
    fail Misread { message: "Put a space after \"{first}\", not a comma." }
  }

  if rest.trim().is_empty() { none } else { system.decode_file_name(rest.trim()) }
}

// Returns none unless any commas are just where the game would put them in a count.
fn without_commas(numeral: Str) -> Text? {
  (lead, some(rest)) = numeral.trim_prefix("+").cut(',') else return numeral
  is_grouped = 1 <= lead.size <= 3
    and not lead.starts_with("0")
    and rest.split(',').all(group => group.size == 3)
  if is_grouped { numeral.replace(",", "") } else { none }
}

fn number(numeral: Str, example: Str) -> Positive {
  wrong = Misread { message: "That takes one whole number from 1 up, as in \"{example}\"." }
  digits = without_commas(numeral) else fail wrong
  value = digits.parse_int() catch e {
    if e is :malformed or digits.starts_with("-") { fail wrong }
    fail Misread { message: "That number is too large." }
  }

  Positive.of(value) else fail wrong
}

fn hint_length(numeral: Str) -> HintLength {
  wrong = Misread {
    message: "That takes one whole number from 1 to {longest_hint}, as in \"hint 5\".",
  }

  digits = without_commas(numeral) else fail wrong
  value = digits.to_int() else fail wrong
  HintLength.of(value) else fail wrong
}

fn route(words: [Str], legend: Legend) -> List<Country> {
  if words.is_empty() {
    example = legend.country_name(legend.example)
    fail Misread { message: "Go where? Name a country, as in \"go {example}\"." }
  }

  words.map(word => country_word.meaning(word, legend) catch mismatch {
    fail Misread { message: explain(mismatch, word, legend) }
  })
}

fn explain(mismatch: Mismatch, word: Str, legend: Legend) -> Text {
  match mismatch {
    :command => "\"{word}\" is a command. Start a new line for it."
    :unknown =>
      "No country or command is called \"{printf.replace_control_chars(word)}\". Try \"help\"."
    :ambiguous(matches) => {
      names = matches.map(country => legend.country_name(country)).join(" or ")
      "\"{word}\" could be {names}. Type more of it."
    }
  }
}
