// A step of `unusable`, which finds the suspects that oppose every one of some options. A suspect
// opposes an option if the two, with all that they imply, each have one of two rivals.
//
// The search is plain. For each option, it finds the rivals of all that the option implies,
// searches back from those, and keeps just the suspects that it reaches. Most options of a large
// group need the same search as an earlier one, so there are two caches, which never change the
// answer.

part of labelsets

type Search {
  rules: read Rules,
  backward: read Implications,
  // Those that oppose every option so far.
  suspects: Set<Text>,
  untried: [Text],
  // The options and all that they imply.
  implied: Set<Text>,
  // The suspects that it began with, and all that they imply. No other rival matters.
  relevant: Set<Text>,
  rivalries: Rivalries,
  seen_contested: SeenLists,
  seen_rivals: SeenLists,
  // How many labels it has visited, as a measure of its work.
  visited: Int = 0,
}
  claim @rivalries.is_index_of(@rules.groups, @implied, @relevant)
  claim every id, _ in @rivalries.given_by_group { id < @rules.groups.all.size }
  claim every option in @untried { @rules.has_consequences(@implied, option) }
  claim every label in @suspects {
    @rules.has_consequences(@relevant, label)
      and @backward.leads_back_to(label, @rules.implications)
  }

  // Searching again for a list that's been seen would drop no suspect.
  claim every seen in @seen_contested.lists {
    every label in @suspects { @rules.leads_to_rival_of(label, seen) }
  }

  claim every seen in @seen_rivals.lists {
    every label in @suspects { @rules.leads_to_any(label, seen) }
  }

// `backward` is any reversal of the implications that reaches the suspects.
fn Search.new(
  rules: Rules,
  backward: Implications,
  take suspects: Set<Text>,
  options: [Text],
) -> Search {
  proved require every label in suspects { backward.leads_back_to(label, rules.implications) }
  proved require every option in options { not rules.clashes_by_itself(option) }
  claim identical(result.rules, rules) and result.untried == options
  claim every label: Text {
    if result.suspects.has(label) { (old suspects).has(label) }
  }

  claim every label: Text {
    result.will_keep(label) == ((old suspects).has(label) and rules.opposes_all(label, options))
  }

  // A label that an option implies can stand with it.
  implied = rules.implications.all_consequences(options)
  suspects.retain(label => not implied.has(label))
  prove every label: Text {
    every option in options {
      if rules.implications.leads_to(option, label) { not rules.opposes(label, option) }
    }
  } by {
    implications.chains_join(rules.implications, option, label)
  }

  relevant = rules.implications.all_consequences(suspects.keys())
  rivalries = Rivalries.new(rules.groups, held: implied, given: relevant)
  room = options.size + relevant.size
  Search {
    rules,
    backward,
    suspects,
    untried: options,
    implied,
    relevant,
    rivalries,
    seen_contested: SeenLists.new(room),
    seen_rivals: SeenLists.new(room),
  }
}

fn Search.is_done(self) -> Bool { @untried.is_empty() or @suspects.is_empty() }

// Tries each option in turn. Once it's past the limit, it pauses at the first that needs more work.
fn Search.run(edit self, visit_limit: Int? = none) {
  claim visit_limit is not none or @is_done()
  claim every option in @untried { (old @untried).has(option) }
  claim every label in @suspects { (old @suspects).has(label) }
  claim every label: Text { @will_keep(label) == (old self).will_keep(label) }

  while not @is_done() {
    decreases @untried.size
    invariant every option in @untried { (old @untried).has(option) }
    invariant every label in @suspects { (old @suspects).has(label) }
    invariant every label: Text { @will_keep(label) == (old self).will_keep(label) }

    contested = @contested_by(@untried[0])
    if not @seen_contested.has(contested) {
      if visit_limit is some(limit) and @visited > limit { return }
      @keep_opposing(contested)
    }

    @untried = @untried[1..]
  }
}

// Returns the labels that the option brings, and that share a group with a relevant one.
fn Search.contested_by(self, option: Str) -> List<Text> {
  proved require @rules.has_consequences(@implied, option)
  claim every held in result { @implied.has(held) }
  claim every label in @suspects {
    @rules.opposes(label, option) == @rules.leads_to_rival_of(label, result)
  }

  contested = @rivalries.contested(@rules.implications.consequences(option))
  prove every label in @suspects {
    @rules.opposes(label, option) == @rules.leads_to_rival_of(label, contested)
  } by {
    only_contested_labels_matter(@rules, @rivalries, @implied, @relevant, label, option, contested)
  }

  contested
}

// Keeps just the suspects that lead to a rival of one of these labels.
fn Search.keep_opposing(edit self, take contested: List<Text>) {
  proved require every held in contested { @implied.has(held) }
  claim every label: Text {
    @suspects.has(label)
      == ((old @suspects).has(label) and @rules.leads_to_rival_of(label, old contested))
  }

  rivals = @rivalries.rivals_of(contested)
  prove every label in @suspects {
    @rules.leads_to_any(label, rivals) == @rules.leads_to_rival_of(label, contested)
  } by {
    only_relevant_rivals_matter(@rules, @rivalries, @implied, @relevant, label, contested, rivals)
  }

  @visited = @visited.saturating_add(rivals.size)
  if not @seen_rivals.has(rivals) { @keep_leading_to(rivals) }
  @seen_contested.remember(contested)
}

// Keeps just the suspects that lead to one of these rivals.
fn Search.keep_leading_to(edit self, take rivals: List<Text>) {
  claim every label: Text {
    @suspects.has(label) == ((old @suspects).has(label) and @rules.leads_to_any(label, old rivals))
  }

  opposing = @backward.all_consequences(rivals)
  prove every label in @suspects { opposing.has(label) == @rules.leads_to_any(label, rivals) } by {
    search_finds_the_opposing(@rules, @backward, label, rivals)
  }

  @visited = @visited.saturating_add(opposing.size)
  @suspects.retain_all(opposing)
  @seen_rivals.remember(rivals)
}

// Whether this label will still be a suspect when the search is done.
spec fn Search.will_keep(self, label: Str) -> Bool {
  @suspects.has(label) and @rules.opposes_all(label, @untried)
}
