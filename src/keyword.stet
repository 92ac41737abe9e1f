// The words that begin a command. None of them can mean a country.

pub type Keyword =
  | go
  | hint
  | undo
  | restart
  | look
  | layers
  | map
  | list
  | play
  | next
  | surprise
  | load
  | export
  | help
  | quit

// The word has to be in lower case.
pub table keyword(word: Str) -> Keyword? {
  "go"                    => :go
  "hint" or "h"           => :hint
  "undo" or "u"           => :undo
  "restart"               => :restart
  "look"                  => :look
  "layers" or "l"         => :layers
  "map" or "m"            => :map
  "list"                  => :list
  "play"                  => :play
  "next" or "n"           => :next
  "surprise"              => :surprise
  "load"                  => :load
  "export"                => :export
  "help" or "?"           => :help
  "quit" or "exit" or "q" => :quit
  else                    => none
}

// The word may be in any case.
pub fn is_keyword(word: Str) -> Bool { keyword(word.lower_ascii()) is not none }
