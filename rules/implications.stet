// Which labels imply which, and all that follows from a label. Implications may form cycles.

pub type Implications { direct: Map<Text, List<Text>> }

pub fn Implications.new() -> Implications {
  claim every from: Text {
    every to: Text { not result.has(from, to) }
  }

  Implications { direct: Map() }
}

pub fn Implications.add(edit self, label: Str, implied: Str) {
  claim every from: Text {
    every to: Text {
      @has(from, to) == ((old self).has(from, to) or (from == label and to == implied))
    }
  }

  @direct.get_or_insert(label, []).push(implied)
}

// Returns the labels that imply something, in the order that they were declared.
pub fn Implications.sources(self) -> List<Text> {
  claim every from: Text {
    every to: Text {
      if @has(from, to) { result.has(from) }
    }
  }

  claim result.all_distinct(label => label)

  @direct.keys()
}

// Whether this label implies anything.
pub fn Implications.is_source(self, label: Str) -> Bool {
  claim result or every to: Text { @leads_to(label, to) == (to == label) }

  proof only_sources_lead_on(self, label)
  @direct.has(label)
}

// Returns how many rules say that this label implies another.
pub fn Implications.count_from(self, label: Str) -> Size { @direct.get(label)?.size else 0 }

// Returns a label and all that it implies, nearest first.
pub fn Implications.consequences(self, start: Str) -> Set<Text> {
  claim every label: Text { result.has(label) == @leads_to(start, label) }
  claim every label in result { label == start or @is_implied(label) }

  @all_consequences([start])
}

// Returns these labels and all that they imply, in one search.
pub fn Implications.all_consequences(self, starts: [Text]) -> Set<Text> {
  claim every label: Text {
    result.has(label) == any start in starts { @leads_to(start, label) }
  }

  claim every label in result { starts.has(label) or @is_implied(label) }

  // `graph.reachable` would copy each label's list, which makes an edit about a fifth slower.
  var found = Set.of(starts), searched = 0
  while searched < found.size {
    decreases Size.max_items() - searched
    invariant 0 <= searched <= found.size
    invariant every start in starts { found.has(start) }
    invariant @is_chain(starts, found.keys())
    invariant every at in 0..searched {
      every to: Text {
        if @has(found.keys()[at], to) { found.has(to) }
      }
    }

    if @direct.get(found.key_at(searched)) is some(implied) { found.extend(implied) }
    searched += 1
  }

  proof chain_is_forced(self, starts, found.keys())
  prove every from in found {
    every to: Text {
      if @has(from, to) { found.has(to) }
    }
  }

  prove every label: Text { SpecSet.of(found.keys()).has(label) == found.has(label) }
  found
}

// Returns these implications turned around, so that a label's consequences are all that lead to it.
pub fn Implications.reversed(self) -> Implications {
  claim result.is_reverse_of(self)

  var backward = Implications.new()
  for label, all_implied in @direct {
    invariant every from: Text {
      every to: Text {
        backward.has(to, from) == (@has(from, to) and not _rest.has(from))
      }
    }

    spec before = backward
    for at, implied in all_implied {
      invariant every from: Text {
        every to: Text {
          backward.has(to, from)
            == (before.has(to, from) or (from == label and all_implied[..at].has(to)))
        }
      }

      backward.add(implied, label)
    }
  }

  // Each is the other's reverse, so one lemma gives both directions.
  prove every from: Text {
    every to: Text { backward.leads_to(to, from) == @leads_to(from, to) }
  } by {
    chain_runs_back(self, backward, from, to)
    chain_runs_back(backward, self, to, from)  // This is the other direction.
  }

  backward
}

// Reverses just the implications that these labels lead to, so a search back visits no others.
pub fn Implications.reversed_from(self, starts: [Text]) -> Implications {
  claim every from in starts { result.leads_back_to(from, self) }

  reached = @all_consequences(starts)
  var kept = Implications.new()
  for label in reached {
    invariant every from: Text {
      every to: Text {
        kept.has(from, to) == (reached.has(from) and not _rest.has(from) and @has(from, to))
      }
    }

    if @direct.get(label) is some(implied) { kept.direct[label] = implied }
  }

  prove every from in reached {
    every to: Text {
      if @has(from, to) { reached.has(to) }
    }
  } by {
    chains_end_in_a_rule(self)
  }

  prove every from in starts {
    every to: Text { kept.leads_to(from, to) == @leads_to(from, to) }
  } by {
    chain_stays_within(self, kept, reached, from, to)
  }

  kept.reversed()
}

// Whether a search back finds this label from just those that it leads to.
pub spec fn Implications.leads_back_to(self, from: Str, forward: Implications) -> Bool {
  opaque
  every to: Text { @leads_to(to, from) == forward.leads_to(from, to) }
}

// Whether that's so for every label.
pub spec fn Implications.is_reverse_of(self, forward: Implications) -> Bool {
  every from: Text { @leads_back_to(from, forward) }
}

// Whether one rule says that `from` implies `to`.
pub spec fn Implications.has(self, from: Str, to: Str) -> Bool {
  @direct.get(from) is some(implied) and implied.has(to)
}

// Whether any rule implies this label.
pub spec fn Implications.is_implied(self, label: Str) -> Bool {
  any from: Text { @has(from, label) }
}

// Whether these labels include all that they imply.
spec fn Implications.is_closed(self, labels: SpecSet<Text>) -> Bool {
  every from: Text {
    every to: Text {
      if labels.has(from) and @has(from, to) { labels.has(to) }
    }
  }
}

// Whether the rules leave no way to have `from` without `to`. So a label leads to itself, and to
// each label that a chain of implications reaches from it.
pub spec fn Implications.leads_to(self, from: Str, to: Str) -> Bool {
  opaque
  every labels: SpecSet<Text> {
    if @is_closed(labels) and labels.has(from) { labels.has(to) }
  }
}

// Whether each of these labels is a start, or is implied by an earlier one.
spec fn Implications.is_chain(self, starts: [Text], labels: [Text]) -> Bool {
  every at, label in labels {
    starts.has(label) or any earlier in 0..at { @has(labels[earlier], label) }
  }
}

proof fn chain_is_forced(implications: Implications, starts: [Text], labels: [Text]) {
  require implications.is_chain(starts, labels)
  claim every label in labels {
    any start in starts { implications.leads_to(start, label) }
  }

  if labels.size > 0 {
    chain_is_forced(implications, starts, labels[..labels.size - 1])
  }
}

// What's left out of a set that's closed one way makes a set that's closed the other way.
proof fn chain_runs_back(forward: Implications, backward: Implications, from: Text, to: Text) {
  require every a: Text {
    every b: Text { backward.has(b, a) == forward.has(a, b) }
  }

  claim if forward.leads_to(from, to) { backward.leads_to(to, from) }

  spec all = SpecSet.of(backward.direct.keys()).with_key(from)
  prove every labels: SpecSet<Text> {
    if forward.leads_to(from, to) and backward.is_closed(labels) and labels.has(to) {
      labels.has(from)
    }
  } by {
    prove forward.is_closed(all.difference(labels))
  }
}

// From labels that include all that they imply, a chain only takes their own implications.
proof fn chain_stays_within(
  whole: Implications,
  kept: Implications,
  within: Set<Text>,
  from: Text,
  to: Text,
) {
  require within.has(from)
  require every a: Text {
    every b: Text { kept.has(a, b) == (within.has(a) and whole.has(a, b)) }
  }

  require every a in within {
    every b: Text {
      if whole.has(a, b) { within.has(b) }
    }
  }

  claim kept.leads_to(from, to) == whole.leads_to(from, to)

  spec all = SpecSet.of(within.keys())

  prove every labels: SpecSet<Text> {
    if whole.leads_to(from, to) and kept.is_closed(labels) and labels.has(from) { labels.has(to) }
  } by {
    prove whole.is_closed(all.intersection(labels))
  }
}

pub proof fn only_sources_lead_on(implications: Implications, from: Text) {
  require from.size <= Size.max_items()
  claim (any to: Text { implications.has(from, to) }) or every to: Text {
    if implications.leads_to(from, to) { to == from }
  }

  spec alone = SpecSet<Text>().with_key(from)
  prove (any to: Text { implications.has(from, to) }) or implications.is_closed(alone)
}

pub proof fn chains_join(implications: Implications, from: Text, via: Text) {
  claim every to: Text {
    if implications.leads_to(from, via) and implications.leads_to(via, to) {
      implications.leads_to(from, to)
    }
  }
}

// A chain can be made longer by any rule, and only a rule can lead to another label.
pub proof fn chains_end_in_a_rule(implications: Implications) {
  claim every start: Text {
    every from: Text {
      every to: Text {
        if implications.leads_to(start, from) and implications.has(from, to) {
          implications.leads_to(start, to)
        }
      }
    }
  }

  claim every start: Text {
    every to: Text {
      if implications.leads_to(start, to) { to == start or implications.is_implied(to) }
    }
  } by {
    spec implied =
      SpecSet.of(implications.direct.values().flat_map(labels => labels)).with_key(start)
    prove implications.is_closed(implied)
  }
}
