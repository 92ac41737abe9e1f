// Answers `load` and `export FILE`.
part of game

pub data LoadRefused { message: Text }

pub fn Game.loaded(file: Str) -> Game fails LoadRefused {
  puzzle = puzzle_file.load(file) catch fault {
    fail LoadRefused { message: "Can't load {printf.replace_control_chars(file)}: {fault.reason}." }
  }

  Game(:loaded, puzzle)
}

fn Game.load(edit self, file: Str) -> Text {
  self = Game.loaded(file) catch refused { return refused.message }
  @introduction()
}

fn Game.export(self, file: Str) -> Text {
  shown = printf.replace_control_chars(file)
  puzzle_file.save_new(file, @puzzle) catch e {
    why = if e.reason is :exists { "already exists" } else { "can't be written" }
    return "Can't export: {shown} {why}."
  }

  "Wrote {shown}."
}
