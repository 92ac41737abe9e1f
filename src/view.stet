// Puts parcels and maps into words. Each function returns whole lines, with no newline at the end.
part view_proof

import unicode
import ./atlas { Atlas, Country, Legend, Parcel, all_countries }
import ./wrapping { Rule, Wrapper }

const line_width = 78  // in columns on a terminal

// A stop shows this many of the outermost layers, and counts the rest.
const layers_at_a_stop = 24

// A text without its spaces and line breaks. Claims compare these, so lines may wrap anywhere.
pub spec fn ink(text: [u8]) -> [u8] { text.filter(byte => byte != ' ' and byte != '\n') }

pub spec fn ink_of_all(texts: [Text]) -> [u8] { texts.flat_map(text => ink(text)) }

// What a drawing of these layers has to say, if it has room to name `shown` of them.
pub spec fn drawing(legend: Legend, wrappers: [Wrapper], shown: Int) -> [u8] {
  count = match wrappers.size {
    0 => "bare"
    1 => "1 layer"
    else => decimal_with_commas(wrappers.size) + " layers"
  }

  ink_of_layers(legend, wrappers, shown) + ink("GIFT (" + count + ")")
}

// Names the layers in the order that they'd come off, and counts those that there's no room for.
spec fn ink_of_layers(legend: Legend, wrappers: [Wrapper], room: Int) -> [u8] {
  outermost = wrappers.last() else return []
  if room <= 0 {
    return ink("..." + decimal_with_commas(wrappers.size) + " more... >")
  }

  ink(legend.wrapper_name_or_empty(outermost) + " >")
    + ink_of_layers(legend, wrappers[..wrappers.size - 1], room - 1)
}

// Joins the words with spaces, in lines that all begin with `indent`.
pub fn fill(words: [Text], indent: Str = "") -> Text {
  // No word is lost, added or moved.
  claim if ink(indent).is_empty() { ink(result) == ink_of_all(words) }

  var lines = List<Text>(), used = 0
  for done, word in words {
    invariant if ink(indent).is_empty() { ink_of_all(lines) == ink_of_all(words[..done]) }

    spec earlier = ink_of_all(lines)
    width = unicode.display_width(word)
    if edit lines.last() is some(line) and used + 1 + width <= line_width {
      line.add(" {word}")
      used += 1 + width

      // The space adds no ink. Saying so spares the prover a long search.
      prove ink_of_all(lines) == earlier + ink(word)
    } else {
      lines.push("{indent}{word}")
      used = unicode.display_width(indent) + width
    }
  }

  join_lines(lines)
}

pub fn join_lines(lines: [Text]) -> Text {
  claim ink(result) == ink_of_all(lines)

  proof joining_adds_no_ink(lines)
  lines.join("\n")
}

pub fn paragraph(text: Str) -> Text { fill(text.words().map(word => copy word)) }

// What has to be said of a border, on a map or in a puzzle file.
pub spec fn effect_words(legend: Legend, rule: Rule) -> [u8] {
  match rule {
    :open => "waves it through"
    :add(given) => "adds " + legend.wrapper_name_or_empty(given)
    :remove(taken) => "takes off " + legend.wrapper_name_or_empty(taken)
    :swap(taken, given) =>
      "swaps " + legend.wrapper_name_or_empty(taken) + " for " + legend.wrapper_name_or_empty(given)
  }
}

pub fn effect(legend: Legend, rule: Rule) -> Text {
  claim result == effect_words(legend, rule)

  match rule {
    :open => "waves it through"
    :add(given) => "adds {legend.wrapper_name(given)}"
    :remove(taken) => "takes off {legend.wrapper_name(taken)}"
    :swap(taken, given) => "swaps {legend.wrapper_name(taken)} for {legend.wrapper_name(given)}"
  }
}

// Draws up to `shown` layers from the outside in, as in "felt > paper > GIFT (2 layers)".
pub fn layers(legend: Legend, wrappers: [Wrapper], shown: Size = layers_at_a_stop) -> Text {
  claim ink(result) == drawing(legend, wrappers, shown)

  var words =
    wrappers.last_items(shown).reversed().map(wrapper => "{legend.wrapper_name(wrapper)} >")
  proof names_come_first(legend, wrappers, shown, words)
  if wrappers.size > shown {
    words.push("...{(wrappers.size - shown).with_commas()} more... >")
  }

  count = if wrappers.is_empty() { "bare" } else { wrappers.size.with_noun("layer", "layers") }
  words.push("GIFT ({count})")
  fill(words, indent: "    ")
}

// The borders that lead on from where the parcel is, and which of them would refuse it.
pub fn exits(atlas: Atlas, parcel: Parcel) -> Text {
  legend = atlas.legend
  var rows = List<List<Text>>()
  for (to, rule) in atlas.exits(parcel.at) {
    var row: List<Text> = ["  {legend.country_name(to)}", effect(legend, rule)]
    if not rule.admits(parcel.layers) { row.push("(would refuse it)") }
    rows.push(row)
  }

  here = legend.country_name(parcel.at)
  if rows.is_empty() { return "No border leads out of {here}. Try \"undo\"." }

  "From {here}, bound for {legend.country_name(atlas.address)}:\n{columns(rows)}"
}

pub fn map(atlas: Atlas, at: Country) -> Text {
  legend = atlas.legend
  var rows = List<List<Text>>()
  for from in all_countries {
    for index, (to, rule) in atlas.exits(from) {
      marker = if from == at { "*" } else { " " }
      label = if index == 0 { "{marker} {legend.country_name(from)}" } else { "" }
      rows.push([label, "-> {legend.country_name(to)}", effect(legend, rule)])
    }
  }

  (here, address) = (legend.country_name(at), legend.country_name(atlas.address))
  "Borders go one way. The parcel is in {here}, and its address is {address}.\n{columns(rows)}"
}

pub fn columns(rows: [List<Text>]) -> Text { unicode.format_table(rows, []).trim_end() }
