// Which labels imply which, and all that follows from a label. Implications may form cycles.

import graph

pub type Implications { direct: Map<Text, List<Text>> }

pub fn Implications.new() -> Implications {
  claim every from: Text {
    every to: Text { not result.has(from, to) }
  }

  Implications { direct: Map() }
}

pub fn Implications.add(edit self, label: Str, implied: Str) {
  claim every from: Text {
    every to: Text {
      @has(from, to) == ((old self).has(from, to) or (from == label and to == implied))
    }
  }

  @direct.get_or_insert(label, []).push(implied)
}

// Returns the labels that imply something, in the order that they were declared.
pub fn Implications.sources(self) -> List<Text> { @direct.keys() }

// Returns a label and all that it implies, nearest first.
pub fn Implications.consequences(self, start: Str) -> Set<Text> {
  claim every label: Text { result.has(label) == @leads_to(start, label) }

  found = graph.reachable<Text>([start], label => @direct.get(label) else [])
  proof chain_is_forced(self, start, found.keys())
  prove @is_closed(found)
  found
}

// Whether one rule says that `from` implies `to`.
pub spec fn Implications.has(self, from: Str, to: Str) -> Bool {
  @direct.get(from) is some(implied) and implied.has(to)
}

// Whether these labels include all that they imply.
spec fn Implications.is_closed(self, labels: Set<Text>) -> Bool {
  every from in labels {
    every to: Text {
      if @has(from, to) { labels.has(to) }
    }
  }
}

// Whether the rules leave no way to have `from` without `to`. So a label leads to itself, and to
// each label that a chain of implications reaches from it.
pub spec fn Implications.leads_to(self, from: Str, to: Str) -> Bool {
  every labels: Set<Text> {
    if @is_closed(labels) and labels.has(from) { labels.has(to) }
  }
}

proof fn chain_is_forced(implications: Implications, start: Str, labels: [Text]) {
  require every at, label in labels {
    label == start or any earlier in 0..at { implications.has(labels[earlier], label) }
  }

  claim every label in labels { implications.leads_to(start, label) }

  if labels.size > 0 {
    chain_is_forced(implications, start, labels[..labels.size - 1])
  }
}
