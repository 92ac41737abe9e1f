// Lemmas about the ink in joined texts.
part of view

proof fn joining_adds_no_ink(lines: [Text]) { claim ink(lines.join("\n")) == ink_of_all(lines) }

// The names of the outermost layers are how a drawing begins.
proof fn names_come_first(legend: Legend, wrappers: [Wrapper], room: Int, names: [Text]) {
  require names.size <= min(room, wrappers.size)
  require every at, name in names {
    name == legend.wrapper_name_or_empty(wrappers[wrappers.size - 1 - at]) + " >"
  }

  claim ink_of_layers(legend, wrappers, room)
    == ink_of_all(names)
      + ink_of_layers(legend, wrappers[..wrappers.size - names.size], room - names.size)

  if names.size > 0 {
    names_come_first(legend, wrappers, room, names[..names.size - 1])
  }
}
