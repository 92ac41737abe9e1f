// Reads one line from the player.
import printf
import ./atlas { Country }

pub type Positive = Int where it >= 1

pub type Command =
  | go(route: List<Country>)
  | hint
  | undo(count: Positive)
  | restart
  | look
  | layers
  | map
  | list
  | play(number: Int)
  | next
  | surprise(number: Int?)
  | help
  | quit

pub type Misread { pub readonly message: Text }

const separators = ascii_set(" \t\r,")

pub fn parse(line: Str) -> Command {
  lower = line.lower_ascii()
  words = lower.split_in(separators).filter(word => not word.is_empty())
  first = words.first() else return :look
  rest = words[1..]
  if plain_command(first) is some(command) {
    if not rest.is_empty() {
      fail Misread { message: "Type \"{first}\" on a line by itself." }
    }

    return command
  }

  match first {
    "undo" | "u" => :undo(if rest.is_empty() { 1 } else { number(rest, example: "undo 3") })
    "play" => :play(number(rest, example: "play 2"))
    "surprise" =>
      :surprise(if rest.is_empty() { none } else { number(rest, example: "surprise 42") })
    "go" => :go(route(rest))
    else => :go(route(words))
  }
}

table plain_command(word: Str) -> Command? {
  "hint" or "h"           => :hint
  "restart"               => :restart
  "look"                  => :look
  "layers" or "l"         => :layers
  "map" or "m"            => :map
  "list"                  => :list
  "next" or "n"           => :next
  "help" or "?"           => :help
  "quit" or "exit" or "q" => :quit
  else                    => none
}

fn number(words: [Str], example: Str) -> Positive {
  if words is [word] and word.to_int() is some(value) and value >= 1 { return value }
  fail Misread { message: "That takes one whole number from 1 up, as in \"{example}\"." }
}

fn route(words: [Str]) -> List<Country> {
  if words.is_empty() {
    fail Misread { message: "Go where? Name a country, as in \"go Bobbin\"." }
  }

  words.map(word => country(word))
}

// Any start of a name will do, since no two countries have the same initial.
fn country(word: Str) -> Country {
  Country.all.first_where(country => country.name.starts_with(word)) else fail Misread {
    message: "No country or command is called \"{printf.replace_control_chars(word)}\". Try \"help\".",
  }
}
