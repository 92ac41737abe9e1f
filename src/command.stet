// Reads one line from the player.
//
// A line is cut once, after its first word. If that's a keyword, it decides whether the rest is a
// route, a number, a file's name or nothing. A comma counts as a space, with two exceptions:
// - Inside a number, it has to be where the game would put it in a count.
// - In a file's name, it's part of the name. So one straight after the keyword, which could be
//   meant either way, refuses the line.
import printf
import system
import ./atlas { Country, Legend }
import ./country_word { Mismatch }
import ./keyword { keyword }

pub type Positive = Int where it >= 1

const longest_hint = 50

pub type HintLength = Int where 1 <= it <= longest_hint

pub type Command =
  | go(route: List<Country>)
  | hint(length: HintLength?)
  | undo(count: Positive)
  | restart
  | look
  | layers
  | map
  | list
  | play(number: Int)
  | next
  | surprise(number: Int?)
  | load(file: Text)
  | export(file: Text?)
  | help
  | quit

pub type Misread { pub readonly message: Text }

const separators = ascii_set(" \t\r,")

// The first word in lower case, and all that follows it, just as it was typed.
data Line { first: Text, rest: [u8] }

pub fn parse(bytes: [u8], legend: Legend) -> Command {
  line = Line(bytes)
  if line.first.is_empty() { return :look }

  opening = keyword(line.first) else return :go(line.route([country(line.first, legend)], legend))
  match opening {
    :go if line.is_one_word() => {
      example = legend.country_name(legend.example)
      fail Misread { message: "Go where? Name a country, as in \"go {example}\"." }
    }
    :go => :go(line.route([], legend))
    :hint if line.is_one_word() => :hint(none)
    :hint => :hint(line.number(example: "hint 5", most: longest_hint))
    :undo if line.is_one_word() => :undo(1)
    :undo => :undo(line.number(example: "undo 3"))
    :play => :play(line.number(example: "play 2"))
    :surprise if line.is_one_word() => :surprise(none)
    :surprise => :surprise(line.number(example: "surprise 42"))
    :load => {
      file = line.file()
        else fail Misread { message: "Load what? Name a file, as in \"load pie.txt\"." }
      :load(file)
    }
    :export => :export(line.file())
    :restart => line.alone(:restart)
    :look => line.alone(:look)
    :layers => line.alone(:layers)
    :map => line.alone(:map)
    :list => line.alone(:list)
    :next => line.alone(:next)
    :help => line.alone(:help)
    :quit => line.alone(:quit)
  }
}

fn Line.new(bytes: [u8]) -> Line {
  trimmed = bytes[bytes.skip(0, separators)..]
  end = trimmed.find_in(separators) else trimmed.size
  Line { first: trimmed[..end].utf8_lossy().lower_ascii(), rest: trimmed[end..] }
}

fn Line.is_one_word(self) -> Bool { @rest.trim_chars(separators).is_empty() }

// Returns the command, unless something follows its keyword.
fn Line.alone(self, take command: Command) -> Command {
  if not @is_one_word() {
    fail Misread { message: "Type \"{@first}\" on a line by itself." }
  }

  command
}

// The name is kept byte for byte, so that it names the right file even if it isn't UTF-8.
fn Line.file(self) -> Text? {
  if @rest.starts_with(",") {
    fail Misread { message: "Put a space after \"{@first}\", not a comma." }
  }

  name = @rest.trim()
  if name.is_empty() { none } else { system.decode_file_name(name) }
}

fn Line.number(self, example: Str, most: Int? = none) -> Positive {
  claim if succeeds and most is some(limit) { result <= limit }

  range = if most is some(limit) { "from 1 to {limit}" } else { "from 1 up" }
  wrong = Misread { message: "That takes one whole number {range}, as in \"{example}\"." }
  digits = without_commas(@rest.trim_chars(separators).utf8_lossy()) else fail wrong
  value = digits.parse_int() catch e {
    // "From 1 up" wouldn't explain what's wrong with a positive number that overflows.
    if e is :malformed or digits.starts_with("-") or most is not none { fail wrong }
    fail Misread { message: "That number is too large." }
  }

  if most is some(limit) and value > limit { fail wrong }
  Positive.of(value) else fail wrong
}

// Returns none unless any commas are just where the game would put them in a count.
fn without_commas(numeral: Str) -> Text? {
  (lead, some(rest)) = numeral.trim_prefix("+").cut(',') else return numeral
  is_grouped = 1 <= lead.size <= 3
    and not lead.starts_with("0")
    and rest.split(',').all(group => group.size == 3)
  if is_grouped { numeral.replace(",", "") } else { none }
}

// Adds the countries that the rest of the line names to a route.
fn Line.route(self, take route: List<Country>, legend: Legend) -> List<Country> {
  for word in @rest.utf8_lossy().lower_ascii().split_in(separators) {
    if not word.is_empty() { route.push(country(word, legend)) }
  }

  route
}

fn country(word: Str, legend: Legend) -> Country {
  country_word.meaning(word, legend) catch mismatch {
    fail Misread { message: explain(mismatch, word, legend) }
  }
}

fn explain(mismatch: Mismatch, word: Str, legend: Legend) -> Text {
  match mismatch {
    :command => "\"{word}\" is a command. Start a new line for it."
    :unknown =>
      "No country or command is called \"{printf.replace_control_chars(word)}\". Try \"help\"."
    :ambiguous(matches) => {
      names = matches.map(country => legend.country_name(country)).join(" or ")
      "\"{word}\" could be {names}. Type more of it."
    }
  }
}
