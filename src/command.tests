import random
import ./atlas { all_countries }
import ./stock { bobbin, cruet, doily, grommet }

pub fn typed(line: Str) -> Command { parse(line, stock.legend) }

// The command, or none if the line is refused.
fn accepted(line: Str) -> Command? {
  typed(line) catch _ { none }
}

// What the player is told, or none if the line can be read.
pub fn complaint(line: Str, legend: Legend = stock.legend) -> Text? {
  _ = parse(line, legend) catch e { return e.message }
  none
}

test "a line may name a whole route" {
  expect typed("  b, CRUET\tdoi ") == :go([bobbin, cruet, doily])
  expect typed("go g") == :go([grommet])
}

test "commands" {
  expect typed("") == :look
  expect typed("Hint") == :hint(none)
  expect typed("u") == :undo(1)
  expect typed("undo 12") == :undo(12)
  expect typed("play 3") == :play(3)
  expect typed("surprise") == :surprise(none)
  expect typed("surprise 42") == :surprise(42)
}

test "each command answers to the words that help gives for it" {
  expect typed(each("hint", "h")) == :hint(none)
  expect typed(each("undo", "u")) == :undo(1)
  expect typed("u 3") == :undo(3)
  expect typed("restart") == :restart
  expect typed("look") == :look
  expect typed(each("layers", "l")) == :layers
  expect typed(each("map", "m")) == :map
  expect typed("list") == :list
  expect typed(each("next", "n")) == :next
  expect typed("export") == :export(none)
  expect typed("help") == :help
  expect typed(each("quit", "q")) == :quit
}

test "a hint's length is one whole number from 1 to 50" {
  word = each("hint", "H")
  for length in 1..=50 { expect typed("{word} {length}") == :hint(length) }
  expect typed("{word} +05") == :hint(5)
  for rest in ["0", "51", "-1", "b", "hint", "2 3", "1,0", "1.5", "5x", "99999999999999999999"] {
    expect complaint("{word} {rest}")
      == "That takes one whole number from 1 to 50, as in \"hint 5\"."
  }
}

test "a file's name is the rest of the line, trimmed, with its case kept" {
  expect typed("  LOAD  My Socks,  v2.txt \r") == :load("My Socks,  v2.txt")
  expect typed("Export ../A b.txt ") == :export("../A b.txt")
  expect typed("load hint") == :load("hint")

  latin: List<u8> = [0xe9]
  expect parse(concat(["load ", latin]), stock.legend) == :load(system.decode_file_name(latin))
}

test "a comma straight after load or export refuses the line" {
  expect complaint(each("export, copy.txt", "export,copy.txt", "export,", " EXPORT,"))
    == "Put a space after \"export\", not a comma."
  expect complaint(each("load,pie.txt", ",Load, pie.txt", "load,"))
    == "Put a space after \"load\", not a comma."
}

test "after a space, commas are part of a file's name" {
  expect typed("export ,c") == :export(",c")
  expect typed("load , a,b.txt,") == :load(", a,b.txt,")
}

test "a file is named by all that follows the command and a space, and in no other way" (
  seed: u32,
) {
  var rng = random.new(seed)
  for _ in 0..100 {
    (word, before) = (["load", "Export"][rng.below(2)], ["", " ", ", "][rng.below(3)])
    after =
      List.filled_by(rng.below(5), _ => [" ", "\t", ",", ";", "A", "é"][rng.below(6)]).join("")
    command = accepted("{before}{word}{after}")
    named: Text? = if command is some(:load(file) | :export(some(file))) { file } else { none }
    is_named = after.get(0) is some(' ' | '\t') and not after.is_blank()
    expect named == if is_named { after.trim() } else { none }
  }
}

test "lines that make no sense are refused whole" {
  line = each(
    "b atlantis",
    "bobbins",
    "go",
    "hint b",
    "undo 0",
    "undo -1",
    "undo 1 2",
    "play",
    "load \t",
    "play 99999999999999999999",
  )
  expect typed(line) fails Misread { .. }
}

test "no line panics, or gets a control character echoed" (line: Text) {
  _ = typed(line) catch e {
    expect not e.message.char_list().any(c => c.is_unsafe_to_print())
  }
}

test "a command after a country is still called a command" {
  expect complaint("b c hint") == "\"hint\" is a command. Start a new line for it."
}

test "a whole number that's too large is called too large" {
  expect complaint("surprise 9223372036854775807") is none
  expect complaint("surprise 9223372036854775808") == "That number is too large."
}

test "a number may have commas just where a count does" {
  expect typed(each("undo 1,000", "u +1,000", ",UNDO,1,000, \r")) == :undo(1000)
  expect typed("play 12,345,678") == :play(12_345_678)
  expect typed("surprise 9,223,372,036,854,775,807") == :surprise(Int.max_value())
  expect complaint("surprise 9,223,372,036,854,775,808") == "That number is too large."
  for rest in ["1,00", "1, 000", "1 ,000", "1,,000", "1000,000", "0,001", "01,000", "+,100"] {
    expect complaint("undo {rest}") == "That takes one whole number from 1 up, as in \"undo 3\"."
  }
}

test "any count can be typed as the game writes it, after any command" (count: Size, shift: u8) {
  value = count >> (Int(shift) % 56)
  for word in command_words.filter(word => word != "load" and word != "export") {
    expect accepted("{word} {value.with_commas()}") == accepted("{word} {value}")
  }
}

test "digits with commas among them are a number only if the game would write it so" (seed: u32) {
  var rng = random.new(seed)
  for _ in 0..100 {
    groups = List.filled_by(rng.between(2, 4), _ => {
      List.filled_by([1, 2, 3, 3, 3, 4][rng.below(6)], _ => "{rng.below(3)}").join("")
    })

    value = groups.join("").to_int() else panic("they're digits")
    numeral = groups.join(",")
    expect accepted("play {numeral}")
      == if numeral == value.with_commas() { :play(value) } else { none }
  }
}

test "any other comma counts as a space" {
  expect typed("hint 2,") == :hint(2) and typed("hint ,") == :hint(none)
  expect typed("undo,100") == :undo(100) and typed("map,") == :map
}

const command_words: List<Text> = [
  "hint", "h", "undo", "u", "restart", "look", "layers", "l", "map", "m", "list", "play", "next",
  "n", "surprise", "go", "load", "export", "help", "?", "quit", "exit", "q",
]

// Draws a command, the start of a country's name, a number of up to 24 digits, or nonsense.
fn any_word(edit rng: random.Rng) -> Text {
  match rng.below(4) {
    0 => command_words[rng.below(command_words.size)]
    1 => stock.legend.countries[rng.below(all_countries.size)].lower_ascii()
      .first_bytes(rng.between(1, 9))
    2 => List.filled_by(rng.between(1, 24), _ => "{rng.below(10)}").join("")
    else => ["atlantis", "bobbins", "hints", "-1", "-99999999999999999999", "1.5"][rng.below(6)]
  }
}

fn is_counting_number(word: Str) -> Bool {
  word.bytes.all(byte => byte.is_digit()) and word.bytes.any(byte => byte != '0')
}

// Whether the complaint is true of a line with these words.
fn is_true_of(complaint: Str, words: [Text]) -> Bool {
  quoted = complaint.split('"').get(1) else ""
  is_command = command_words.any(word => word == quoted)
  has_one_number = words is [_, word] and is_counting_number(word)
  if words is ["hint" | "h", ..] {
    complaint.starts_with("That takes one whole number from 1 to 50")
      and words.size > 1
      and not (has_one_number and words[1].to_int() is some(1..=50))
  } else if complaint.starts_with("No country or command is called") {
    words.any(word => word == quoted)
      and not is_command
      and not stock.legend.countries.any(name => name.lower_ascii().starts_with(quoted))
  } else if complaint.ends_with("is a command. Start a new line for it.") {
    is_command and words[1..].any(word => word == quoted)
  } else if complaint.ends_with("on a line by itself.") {
    is_command and words[0] == quoted and words.size > 1
  } else if complaint.starts_with("That takes one whole number from 1 up") {
    not has_one_number
  } else if complaint == "That number is too large." {
    has_one_number and words[1].to_int() is none
  } else if complaint.starts_with("Load what?") {
    words is ["load"]
  } else {
    complaint.starts_with("Go where?") and words is ["go"]
  }
}

test "the reason for refusing a line is true of that line" (seed: u32) {
  var rng = random.new(seed)
  for _ in 0..100 {
    words = List.filled_by(rng.between(1, 3), _ => any_word(edit rng))
    reason = complaint(words.join(" ")) else continue
    expect is_true_of(reason, words)
  }
}
