// Wrappers, and what one border does to them. Layers are always listed from the gift outward, so
// the last one is the outermost.

pub const wrapper_count = 4

// A wrapper is known by its place in a puzzle's legend, which has its name.
pub type Wrapper = distinct u8 where it < wrapper_count

pub const all_wrappers: [Wrapper; wrapper_count] = [0, 1, 2, 3]

pub type Rule = open | add(Wrapper) | remove(Wrapper) | swap(taken: Wrapper, given: Wrapper)

// The wrapper that has to be outermost, or none if the border admits anything.
pub fn Rule.demand(self) -> Wrapper? {
  match self {
    :open | :add(_) => none
    :remove(taken) | :swap(taken, _) => taken
  }
}

// These two say what a border means. The claims about trips and hints are all built on them.
pub spec fn is_admitted(rule: Rule, layers: [Wrapper]) -> Bool {
  match rule {
    :open | :add(_) => true
    :remove(taken) | :swap(taken, _) => layers.size > 0 and layers[layers.size - 1] == taken
  }
}

pub spec fn rewrapped(rule: Rule, layers: [Wrapper]) -> [Wrapper] {
  under = layers[..max(layers.size - 1, 0)]
  match rule {
    :open => layers
    :add(given) => layers + [given]
    :remove(_) => under
    :swap(_, given) => under + [given]
  }
}

pub fn Rule.admits(self, layers: [Wrapper]) -> Bool {
  claim result == is_admitted(self, layers)

  @demand() is none or @demand() == layers.last()
}

pub fn Rule.apply(self, edit layers: List<Wrapper>) {
  require @admits(layers)
  claim layers == rewrapped(self, old layers)

  // Nothing under the outermost layer is ever disturbed, and one layer at most comes or goes.
  claim old layers.size - 1 <= layers.size <= old layers.size + 1
  claim every depth in 0..old layers.size - 1 { layers[depth] == (old layers)[depth] }

  if self is :remove(_) | :swap(_, _) { _ = layers.pop() }
  if self is :add(given) | :swap(_, given) { layers.push(given) }
}

// The rule that puts back what this one changed.
pub fn Rule.inverse(self) -> Rule {
  match self {
    :open => :open
    :add(given) => :remove(given)
    :remove(taken) => :add(taken)
    :swap(taken, given) => :swap(given, taken)
  }
}

pub proof fn inverse_restores(rule: Rule, layers: [Wrapper]) {
  require is_admitted(rule, layers)
  claim is_admitted(rule.inverse(), rewrapped(rule, layers))
  claim rewrapped(rule.inverse(), rewrapped(rule, layers)) == layers
}
