test "every start of a country's name means that country, and no command" {
  country = each(Country.all)
  for size in 1..=country.title.size {
    expect parse(country.title.first_bytes(size)) == :go([country])
  }
}

test "a line may name a whole route" {
  expect parse("  b, CRUET\tdoi ") == :go([:bobbin, :cruet, :doily])
  expect parse("go g") == :go([:grommet])
}

test "commands" {
  expect parse("") == :look
  expect parse("Hint") == :hint
  expect parse("u") == :undo(1)
  expect parse("undo 12") == :undo(12)
  expect parse("play 3") == :play(3)
  expect parse("surprise") == :surprise(none)
  expect parse("surprise 42") == :surprise(42)
}

test "each command answers to the words that help gives for it" {
  expect parse(each("hint", "h")) == :hint
  expect parse(each("undo", "u")) == :undo(1)
  expect parse("u 3") == :undo(3)
  expect parse("restart") == :restart
  expect parse("look") == :look
  expect parse(each("layers", "l")) == :layers
  expect parse(each("map", "m")) == :map
  expect parse("list") == :list
  expect parse(each("next", "n")) == :next
  expect parse("help") == :help
  expect parse(each("quit", "q")) == :quit
}

test "lines that make no sense are refused whole" {
  line = each(
    "b atlantis",
    "bobbins",
    "go",
    "hint b",
    "undo 0",
    "undo -1",
    "undo 1 2",
    "play",
    "play 99999999999999999999",
  )
  expect parse(line) fails Misread { .. }
}

test "no line panics, or gets a control character echoed" (line: Text) {
  _ = parse(line) catch e {
    expect not e.message.char_list().any(c => c.is_unsafe_to_print())
  }
}

// What the player is told, or none if the line can be read.
fn complaint(line: Str) -> Text? {
  _ = parse(line) catch e { return e.message }
  none
}

test "a command after a country is still called a command" {
  expect complaint("b c hint") == "\"hint\" is a command. Start a new line for it."
}

test "a whole number that's too large is called too large" {
  expect complaint("surprise 9223372036854775807") is none
  expect complaint("surprise 9223372036854775808") == "That number is too large."
}
