// Gathers what the lines of a puzzle file say, and makes the puzzle once they've all been read.
import printf
import ./atlas { Atlas, Country, Legend, Parcel, country_count }
import ./command
import ./puzzle { Puzzle }
import ./wrapping { Rule, Wrapper, wrapper_count }

const max_name_size = 20

pub type Field = title | story | from | to | layers

// Why a file is refused, in words that can follow "Can't load FILE: ".
pub data Fault { reason: Text }

// Each name is kept as it was first spelled. Countries go by name, since they can't be numbered in
// the order of the alphabet until they're all known.
pub type Draft {
  title: Text? = none,
  story: Text? = none,
  from: Text? = none,
  to: Text? = none,
  layers: List<Wrapper>? = none,
  borders: List<(Text, Text, Rule)> = [],
  countries: List<Text> = [],
  wrappers: List<Text> = [],
}

pub fn Draft.new() -> Draft { Draft {} }

fn Draft.has(self, field: Field) -> Bool {
  match field {
    :title => @title is not none
    :story => @story is not none
    :from => @from is not none
    :to => @to is not none
    :layers => @layers is not none
  }
}

pub fn Draft.set(edit self, field: Field, value: Str) {
  if @has(field) { fail Fault { reason: "{field.name} is given twice" } }
  match field {
    :title if value.is_empty() => fail Fault { reason: "the title is empty" }
    :title => @title = prose(field, value)
    :story => @story = prose(field, value)
    :from => @from = @country(value)
    :to => @to = @country(value)
    :layers => @layers = @layers_named(value.words().list())
  }
}

fn prose(field: Field, value: Str) -> Text {
  if value.char_list().any(c => c.is_unsafe_to_print()) {
    fail Fault { reason: "the {field.name} has a control character" }
  }

  value.words().list().join(" ")
}

// A file lists layers from the outside in, and a parcel from the gift outward.
fn Draft.layers_named(edit self, outside_in: [Str]) -> List<Wrapper> {
  var layers = List<Wrapper>()
  for word in outside_in { layers.push(@wrapper(word)) }
  layers.reversed()
}

pub fn Draft.add_border(edit self, from_word: Str, to_word: Str, effect: [Str]) {
  from = @country(from_word)
  to = @country(to_word)
  if @borders.any(border => border.0 == from and border.1 == to) {
    fail Fault { reason: "{from} -> {to} is given twice" }
  }

  rule = @rule(effect)
  @borders.push((from, to, rule))
}

fn Draft.rule(edit self, effect: [Str]) -> Rule {
  match effect.map(word => word.lower_ascii()) {
    ["waves", "it", "through"] => :open
    ["adds", _] => :add(@wrapper(effect[1]))
    ["takes", "off", _] => :remove(@wrapper(effect[2]))
    ["swaps", _, "for", _] => :swap(@wrapper(effect[1]), @wrapper(effect[3]))
    else => fail Fault {
      reason: `expected "adds tin", "takes off tin", "swaps tin for wax" or "waves it through"`,
    }
  }
}

fn Draft.country(edit self, word: Str) -> Text {
  place = enroll(edit @countries, word)
  if command.is_keyword(word) { fail Fault { reason: "{word} is a command" } }
  if place >= country_count { fail Fault { reason: "more than {country_count} countries" } }
  @countries[place]
}

fn Draft.wrapper(edit self, word: Str) -> Wrapper {
  place = enroll(edit @wrappers, word)
  Wrapper.of(place) else fail Fault { reason: "more than {wrapper_count} wrappers" }
}

// Finds a name in any case, and adds it if it's new. Returns its place in the list.
fn enroll(edit names: List<Text>, word: Str) -> Size {
  if names.find_where(name => name.bytes.equals_no_case_ascii(word)) is some(place) { return place }
  if not (1 <= word.size <= max_name_size and word.bytes.all(byte => byte.is_letter())) {
    shown = printf.replace_control_chars(word)
    fail Fault { reason: "\"{shown}\" isn't a name of 1 to {max_name_size} letters, A to Z" }
  }

  names.push(word)
  names.size - 1
}

pub fn Draft.finish(self) -> Puzzle {
  title = @title else fail Fault { reason: "title is missing" }
  from = @from else fail Fault { reason: "from is missing" }
  to = @to else fail Fault { reason: "to is missing" }

  legend = Legend {
    countries: @countries.sorted_by(name => name.lower_ascii()),
    wrappers: @wrappers,
  }

  borders = @borders.map(((a, b, rule)) => (numbered(legend, a), numbered(legend, b), rule))
  atlas = Atlas(legend, numbered(legend, to), borders)
  start = Parcel { at: numbered(legend, from), layers: @layers else [] }
  if atlas.is_delivered(start) { fail Fault { reason: "the gift is already delivered" } }
  Puzzle.of(title, @story else "", atlas, start)
    else fail Fault { reason: "no bare delivery exists" }
}

fn numbered(legend: Legend, name: Text) -> Country {
  Country(legend.countries.find(name) else panic("every country was enrolled"))
}
