// The text of a puzzle file. README.md describes it.
import ./atlas { all_countries }
import ./puzzle { Puzzle }
import ./view

// The puzzle as it begins, with no newline at the end.
pub fn encode(puzzle: Puzzle) -> Text {
  atlas = puzzle.guide.atlas
  var lines: List<Text> = ["title: {puzzle.title}"]
  if not puzzle.story.is_empty() { lines.push("story: {puzzle.story}") }
  lines.push("from: {atlas.name(puzzle.start.at)}")
  lines.push("to: {atlas.name(atlas.address)}")
  if not puzzle.start.layers.is_empty() {
    outside_in = puzzle.start.layers.reversed().map(wrapper => atlas.legend.wrapper(wrapper))
    lines.push("layers: {outside_in.join(" ")}")
  }

  for from in all_countries {
    for (to, rule) in atlas.exits(from) {
      lines.push("{atlas.name(from)} -> {atlas.name(to)} {view.effect(atlas.legend, rule)}")
    }
  }

  lines.join("\n")
}
