import ./stock { burlap, felt, oilcloth, paper }

// The layers after a border, or none if it refuses them.
fn after(rule: Rule, take layers: List<Wrapper>) -> List<Wrapper>? {
  if not rule.admits(layers) { return none }
  rule.apply(edit layers)
  layers
}

test "each kind of border" {
  expect after(:open, [felt]) == [felt]
  expect after(:add(oilcloth), [felt]) == [felt, oilcloth]
  expect after(:remove(burlap), [felt, burlap]) == [felt]
  expect after(:swap(paper, felt), [paper, paper]) == [paper, felt]
}

test "only the outermost layer is inspected" {
  expect after(:remove(burlap), [burlap, felt]) is none
  expect after(:swap(paper, felt), [paper, burlap]) is none
}

test "a bare gift passes only the borders that demand nothing" {
  expect after(:open, []) == []
  expect after(:add(paper), []) == [paper]
  expect after(:remove(paper), []) is none
  expect after(:swap(paper, felt), []) is none
}

test "wrappers come off in the reverse of the order they went on" (wrappers: List<Wrapper>) {
  var layers = List<Wrapper>()
  for wrapper in wrappers { Rule.add(wrapper).apply(edit layers) }
  for wrapper in wrappers.reversed() {
    expect all_wrappers.filter(other => Rule.remove(other).admits(layers)) == [wrapper]
    Rule.remove(wrapper).apply(edit layers)
  }

  expect layers.is_empty()
}
