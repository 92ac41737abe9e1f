// Reads and writes puzzle files. README.md describes them.
import io
import system
import ./atlas { all_countries }
import ./draft { Draft, Fault, Field }
import ./puzzle { Puzzle }
import ./view

// Some Windows editors begin a file with this.
const byte_order_mark = "\u{feff}"

const max_file_size = 50_000_000

const blanks = ascii_set(" \t")

pub fn load(file: Str) -> Puzzle fails Fault {
  // The puzzle is made from all that was read from that file.
  claim if succeeds {
    any io.read(source, _) returned contents {
      source.bytes == path(file).bytes and decode(contents) returned result
    }
  }

  // Its export, with the last line's end, is small enough to be loaded in turn.
  claim if succeeds { encode(result).size + 1 <= 50_000_000 }

  too_large = Fault { reason: "it's too large" }
  contents = read_file(path(file)) catch e {
    fail if e.reason is :too_large { too_large } else { Fault { reason: "it can't be read" } }
  }

  // An export can be a few bytes longer than its source, which may leave out spaces or a line end.
  puzzle = decode(contents)
  if file_text(puzzle).size > max_file_size { fail too_large }
  puzzle
}

// A device such as a terminal may never end, and would keep the game waiting.
fn read_file(source: Path) -> List<u8> fails io.Error {
  if io.stat(source)?.kind is some(:char_device | :block_device) {
    fail io.error(source, :not_file)
  }

  io.read(source, max_bytes: max_file_size)
}

pub fn save_new(file: Str, puzzle: Puzzle) fails io.Error {
  io.save_new(path(file), file_text(puzzle))
}

fn file_text(puzzle: Puzzle) -> Text { "{encode(puzzle)}\n" }

// The player types the name, and may mean any file of theirs.
fn path(file: Str) -> Path { system.any_path(file) }

fn decode(contents: [u8]) -> Puzzle fails Fault {
  var draft = Draft(), number = 0
  for line in (contents.strip_prefix(byte_order_mark) else contents).split('\n') {
    number += 1
    read_line(edit draft, line.strip_suffix("\r") else line) catch fault {
      fail Fault { reason: "line {number}: {fault.reason}" }
    }
  }

  draft.finish()
}

fn read_line(edit draft: Draft, bytes: [u8]) {
  if bytes.trim().first() is none | some('#') { return }

  line = bytes.utf8() else fail Fault { reason: "it isn't UTF-8" }
  if line.cut(':') is (key, some(value))
      and Field.from_name(key.trim().lower_ascii()) is some(field) {
    return draft.set(field, value.trim_chars(blanks))
  }

  words = line.words().list()
  [from, "->", to, ..] = words
    else fail Fault { reason: `expected a line like "from: Ford" or "Ford -> Mill adds tin"` }

  draft.add_border(from, to, words[3..])
}

// The puzzle as it begins, with no newline at the end.
pub fn encode(puzzle: Puzzle) -> Text {
  atlas = puzzle.guide.atlas
  legend = atlas.legend
  var lines: List<Text> = ["title: {puzzle.title}"]
  if not puzzle.story.is_empty() { lines.push("story: {puzzle.story}") }
  lines.push("from: {legend.country_name(puzzle.start.at)}")
  lines.push("to: {legend.country_name(atlas.address)}")
  if not puzzle.start.layers.is_empty() {
    outside_in = puzzle.start.layers.reversed().map(wrapper => legend.wrapper_name(wrapper))
    lines.push("layers: {outside_in.join(" ")}")
  }

  for from in all_countries {
    for (to, rule) in atlas.exits(from) {
      effect = view.effect(legend, rule)
      lines.push("{legend.country_name(from)} -> {legend.country_name(to)} {effect}")
    }
  }

  lines.join("\n")
}
