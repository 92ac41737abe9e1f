// Gathers what the lines of a puzzle file say, and makes the puzzle once they've all been read.
part draft_spec

import printf
import ./atlas { Atlas, Country, Legend, Parcel, can_deliver, country_count }
import ./keyword { is_keyword }
import ./puzzle { Puzzle }
import ./wrapping { Rule, Wrapper, wrapper_count }

const max_name_size = 20

pub type Field = title | story | from | to | layers

// Why a file is refused, in words that can follow "Can't load FILE: ".
pub data Fault { reason: Text }

// Each name is kept as it was first spelled. Countries go by name, since they can't be numbered in
// the order of the alphabet until they're all known.
pub type Draft {
  title: Text? = none,
  story: Text? = none,
  from: Text? = none,
  to: Text? = none,
  layers: List<Wrapper>? = none,
  borders: List<(Text, Text, Rule)> = [],
  countries: List<Text> = [],
  wrappers: List<Text> = [],
}

pub fn Draft.new() -> Draft { Draft {} }

fn Draft.has(self, field: Field) -> Bool {
  match field {
    :title => @title is not none
    :story => @story is not none
    :from => @from is not none
    :to => @to is not none
    :layers => @layers is not none
  }
}

pub fn Draft.set(edit self, field: Field, value: Str) {
  // It takes in that field, which it didn't have, and keeps all that earlier lines gave it.
  claim if succeeds {
    not (old self).has(field) and @has(field) and @keeps(old self)
  }

  claim every other: Field {
    if succeeds and other != field { @has(other) == (old self).has(other) }
  }

  claim @borders == old @borders
  claim if succeeds and field is :from { @from is some(name) and is_spelling(name, value) }
  claim if succeeds and field is :to { @to is some(name) and is_spelling(name, value) }
  claim if succeeds and field is :layers {
    @layers is some(layers) and are_layers(@wrappers, layers, value.words().list())
  }

  if @has(field) { fail Fault { reason: "{field.name} is given twice" } }
  match field {
    :title if value.is_empty() => fail Fault { reason: "the title is empty" }
    :title => @title = prose(field, value)
    :story => @story = prose(field, value)
    :from => @from = @country(value)
    :to => @to = @country(value)
    :layers => @layers = @layers_named(value.words().list())
  }
}

fn prose(field: Field, value: Str) -> Text {
  if value.char_list().any(c => c.is_unsafe_to_print()) {
    fail Fault { reason: "the {field.name} has a control character" }
  }

  value.words().list().join(" ")
}

// A file lists layers from the outside in, and a parcel from the gift outward.
fn Draft.layers_named(edit self, outside_in: [Str]) -> List<Wrapper> {
  claim if succeeds { are_layers(@wrappers, result, outside_in) }
  claim (old @wrappers).is_prefix_of(@wrappers)

  var layers = List<Wrapper>()
  for word in outside_in { layers.push(@wrapper(word)) }

  layers.reversed()
}

pub fn Draft.add_border(edit self, from_word: Str, to_word: Str, effect: [Str]) {
  // It takes in that one border, and keeps all that earlier lines gave it.
  claim if succeeds {
    @borders.size == old @borders.size + 1
      and @keeps(old self)
      and @borders.last() is some((from, to, rule))
      and is_spelling(from, from_word)
      and is_spelling(to, to_word)
      and is_rule(@wrappers, rule, effect)
  }

  claim every field: Field { @has(field) == (old self).has(field) }

  from = @country(from_word)
  to = @country(to_word)
  if @borders.any(border => border.0 == from and border.1 == to) {
    fail Fault { reason: "{from} -> {to} is given twice" }
  }

  rule = @rule(effect)
  @borders.push((from, to, rule))
}

fn Draft.rule(edit self, effect: [Str]) -> Rule {
  claim if succeeds { is_rule(@wrappers, result, effect) }
  claim (old @wrappers).is_prefix_of(@wrappers)

  match effect.map(word => word.lower_ascii()) {
    ["waves", "it", "through"] => :open
    ["adds", _] => :add(@wrapper(effect[1]))
    ["takes", "off", _] => :remove(@wrapper(effect[2]))
    ["swaps", _, "for", _] => :swap(@wrapper(effect[1]), @wrapper(effect[3]))
    else => fail Fault {
      reason: `expected "adds tin", "takes off tin", "swaps tin for wax" or "waves it through"`,
    }
  }
}

fn Draft.country(edit self, word: Str) -> Text {
  place = enroll(edit @countries, word)
  if is_keyword(word) { fail Fault { reason: "{word} is a command" } }
  if place >= country_count { fail Fault { reason: "more than {country_count} countries" } }
  @countries[place]
}

fn Draft.wrapper(edit self, word: Str) -> Wrapper {
  place = enroll(edit @wrappers, word)
  Wrapper.of(place) else fail Fault { reason: "more than {wrapper_count} wrappers" }
}

// Finds a name in any case, and adds it if it's new. Returns its place in the list.
fn enroll(edit names: List<Text>, word: Str) -> Size {
  claim if succeeds { is_place(names, result, word) }
  claim (old names).is_prefix_of(names)

  if names.find_where(name => name.bytes.equals_no_case_ascii(word)) is some(place) { return place }
  if not (1 <= word.size <= max_name_size and word.bytes.all(byte => byte.is_letter())) {
    shown = printf.replace_control_chars(word)
    fail Fault { reason: "\"{shown}\" isn't a name of 1 to {max_name_size} letters, A to Z" }
  }

  names.push(word)
  names.size - 1
}

pub fn Draft.finish(self) -> Puzzle {
  claim if succeeds {
    @title == result.title
      and result.story == (@story else "")
      and @describes(result.guide.atlas, result.start)
  }

  // With nothing missing, it's refused only for what's wrong with that very map and parcel.
  claim before playable(_, _, atlas, start) { @describes(atlas, start) }
  claim if fails and @has(:title) and @has(:from) and @has(:to) { playable failed _ }

  title = @title else fail Fault { reason: "title is missing" }
  from = @from else fail Fault { reason: "from is missing" }
  to = @to else fail Fault { reason: "to is missing" }

  countries = @countries.sorted_by(name => name.lower_ascii())

  // A loaded puzzle's example for `go` is its first country in the alphabet.
  legend = Legend { countries, wrappers: @wrappers, example: 0 }
  borders =
    @borders.map(((a, b, rule)) => (country_named(legend, a), country_named(legend, b), rule))
  start = Parcel { at: country_named(legend, from), layers: @layers else [] }
  playable(title, @story else "", Atlas(legend, country_named(legend, to), borders), start)
}

fn country_named(legend: Legend, name: Text) -> Country {
  claim Int(result) < legend.countries.size and legend.country_name_or_empty(result) == name

  Country(legend.countries.find(name) else panic("every country was enrolled"))
}

fn playable(title: Str, story: Str, atlas: Atlas, start: Parcel) -> Puzzle {
  spec is_delivered = start.at == atlas.address and start.layers.size == 0
  spec is_possible = any limit: Int { can_deliver(atlas, start.at, start.layers, limit) }
  claim if is_delivered {
    fails Fault { reason: "the gift is already delivered" }
  } else if is_possible {
    succeeds
      and result.title == title
      and result.story == story
      and result.guide.atlas == atlas
      and result.start == start
  } else {
    fails Fault { reason: "no bare delivery exists" }
  }

  if atlas.is_delivered(start) { fail Fault { reason: "the gift is already delivered" } }
  Puzzle.of(title, story, atlas, start) else fail Fault { reason: "no bare delivery exists" }
}
