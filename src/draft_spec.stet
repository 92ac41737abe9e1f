// What it means for a draft to hold what a line says, and for a puzzle to hold what a draft does.
part of draft

spec fn is_spelling(name: [u8], word: [u8]) -> Bool { name.equals_no_case_ascii(word) }

// Whether this is the first name that the word spells, so that it always means the same one.
spec fn is_place(names: [Text], place: Int, word: [u8]) -> Bool {
  0 <= place < names.size
    and is_spelling(names[place], word)
    and every earlier in 0..place { not is_spelling(names[earlier], word) }
}

spec fn is_wrapper(names: [Text], wrapper: Wrapper, word: [u8]) -> Bool {
  is_place(names, Int(wrapper), word)
}

spec fn are_layers(names: [Text], layers: [Wrapper], outside_in: [Str]) -> Bool {
  layers.size == outside_in.size
    and every depth, word in outside_in { is_wrapper(names, layers[layers.size - 1 - depth], word) }
}

spec fn is_rule(names: [Text], rule: Rule, effect: [Str]) -> Bool {
  words = effect.map(word => word.lower_ascii())
  match rule {
    :open => words is ["waves", "it", "through"]
    :add(given) => words is ["adds", _] and is_wrapper(names, given, effect[1])
    :remove(taken) => words is ["takes", "off", _] and is_wrapper(names, taken, effect[2])
    :swap(taken, given) => words is ["swaps", _, "for", _]
      and is_wrapper(names, taken, effect[1])
      and is_wrapper(names, given, effect[3])
  }
}

// Whether nothing that `earlier` had is changed or lost.
spec fn Draft.keeps(self, earlier: Draft) -> Bool {
  (earlier.title is none or @title == earlier.title)
    and (earlier.story is none or @story == earlier.story)
    and (earlier.from is none or @from == earlier.from)
    and (earlier.to is none or @to == earlier.to)
    and (earlier.layers is none or @layers == earlier.layers)
    and earlier.borders.is_prefix_of(@borders)
    and earlier.wrappers.is_prefix_of(@wrappers)
}

// Whether the parcel and its address are the draft's, and the atlas has its borders and no others.
spec fn Draft.describes(self, atlas: Atlas, start: Parcel) -> Bool {
  legend = atlas.legend
  @from == legend.country_name_or_empty(start.at)
    and @to == legend.country_name_or_empty(atlas.address)
    and start.layers == (@layers else [])
    and legend.wrappers == @wrappers
    and (every border in @borders {
      any from: Country, to: Country {
        legend.country_name_or_empty(from) == border.0
          and legend.country_name_or_empty(to) == border.1
          and atlas.border(from, to) == border.2
      }
    })
    and every from: Country, to: Country {
      if atlas.border(from, to) is some(rule) {
        any border in @borders {
          legend.country_name_or_empty(from) == border.0
            and legend.country_name_or_empty(to) == border.1
            and rule == border.2
        }
      }
    }
}
