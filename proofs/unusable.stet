// Terms and lemmas for the steps in unusable/.

part of labelsets

// Whether these are the group's options that don't clash by themselves.
spec fn Rules.are_sound_options(self, id: GroupId, options: [Text]) -> Bool {
  every label: Text {
    options.has(label) == (@groups.has(id, label) and not @clashes_by_itself(label))
  }
}

spec fn Rules.has_consequences(self, labels: Set<Text>, from: Str) -> Bool {
  opaque
  every to: Text {
    if @implications.leads_to(from, to) { labels.has(to) }
  }
}

spec fn Rules.rules_out_any(self, label: Str, ids: [GroupId]) -> Bool {
  any id in ids { @rules_out(label, id) }
}

// Whether the two maps, between them, have each label that leads to one of theirs.
spec fn Rules.has_all_leading_to(
  self,
  conflicts: Map<Text, Conflict>,
  found: Map<Text, Text>,
) -> Bool {
  every from: Text {
    every to: Text {
      if @implications.leads_to(from, to) and (conflicts.has(to) or found.has(to)) {
        conflicts.has(from) or found.has(from)
      }
    }
  }
}

// Whether the label and the option each lead to one of two rivals.
spec fn Rules.opposes(self, label: Str, option: Str) -> Bool {
  opaque
  any held: Text {
    any rival: Text {
      @implications.leads_to(option, held)
        and @implications.leads_to(label, rival)
        and @groups.are_rivals(held, rival)
    }
  }
}

spec fn Rules.opposes_all(self, label: Str, options: [Text]) -> Bool {
  every option in options { @opposes(label, option) }
}

spec fn Rules.leads_to_rival_of(self, label: Str, contested: [Text]) -> Bool {
  opaque
  any held in contested {
    any rival: Text {
      @implications.leads_to(label, rival) and @groups.are_rivals(held, rival)
    }
  }
}

spec fn Rules.leads_to_any(self, label: Str, rivals: [Text]) -> Bool {
  opaque
  any rival in rivals { @implications.leads_to(label, rival) }
}

proof fn ruling_out_is_opposing_all(rules: Rules, label: Text, id: GroupId, options: [Text]) {
  require id < rules.groups.all.size and rules.groups.all[id].is_required
  require rules.are_sound_options(id, options)
  claim rules.rules_out(label, id)
    == (options.size > 0
      and not rules.clashes_by_itself(label)
      and rules.opposes_all(label, options))

  // Of the two rivals in a clash, both come from the label, both from the option, or one from each.
  prove every option: Text {
    rules.clash(label, option)
      == (rules.clashes_by_itself(label)
        or rules.clashes_by_itself(option)
        or rules.opposes(label, option))
  }

  if options.size > 0 { prove options.has(options[0]) }
}

// If it did, it would clash by itself.
proof fn ruling_out_implies_no_option(rules: Rules, label: Text, id: GroupId, option: Text) {
  claim if rules.rules_out(label, id) and rules.groups.has(id, option) {
    not rules.implications.leads_to(label, option)
  }
}

proof fn rival_is_outside(rules: Rules, label: Text, id: GroupId, option: Text, rivals: [Text]) {
  require rules.rules_out(label, id)
  require rules.groups.has(id, option) and not rules.clashes_by_itself(option)
  require every held: Text {
    every rival: Text {
      if rules.implications.leads_to(option, held)
          and rules.groups.are_rivals_outside(id, held, rival) {
        rivals.has(rival)
      }
    }
  }

  claim rules.leads_to_any(label, rivals)

  prove rules.opposes(label, option)
  prove every rival: Text {
    if rules.implications.leads_to(label, rival) { not rules.groups.has(id, rival) }
  } by {
    ruling_out_implies_no_option(rules, label, id, rival)
  }
}

// A label that leads to an unusable one has all of its consequences, so it's unusable too.
proof fn faults_are_inherited(rules: Rules, from: Text, to: Text) {
  require rules.implications.leads_to(from, to)
  claim if rules.clashes_by_itself(to) { rules.clashes_by_itself(from) }
  claim every id: GroupId {
    if rules.rules_out(to, id) { rules.clashes_by_itself(from) or rules.rules_out(from, id) }
  }

  implications.chains_join(rules.implications, from, to)
}

proof fn listing_spreads(
  rules: Rules,
  ids: [GroupId],
  conflicts: Map<Text, Conflict>,
  found: Map<Text, Text>,
) {
  require every label: Text { conflicts.has(label) == rules.clashes_by_itself(label) }
  require every label: Text { found.has(label) == rules.rules_out_any(label, ids) }
  claim rules.has_all_leading_to(conflicts, found)

  prove every from: Text {
    every to: Text {
      if rules.implications.leads_to(from, to) and (conflicts.has(to) or found.has(to)) {
        conflicts.has(from) or found.has(from)
      }
    }
  } by {
    faults_are_inherited(rules, from, to)
  }
}

proof fn only_contested_labels_matter(
  rules: Rules,
  rivalries: Rivalries,
  implied: Set<Text>,
  relevant: Set<Text>,
  label: Text,
  option: Text,
  contested: [Text],
) {
  require rivalries.is_index_of(rules.groups, implied, relevant)
  require rules.has_consequences(relevant, label)
  require rules.has_consequences(implied, option)
  require every held in contested { rules.implications.leads_to(option, held) }
  require every held: Text {
    every rival: Text {
      if rules.implications.leads_to(option, held) and rivalries.lists(held, rival) {
        contested.has(held)
      }
    }
  }

  claim rules.opposes(label, option) == rules.leads_to_rival_of(label, contested)
}

proof fn only_relevant_rivals_matter(
  rules: Rules,
  rivalries: Rivalries,
  implied: Set<Text>,
  relevant: Set<Text>,
  label: Text,
  contested: [Text],
  rivals: [Text],
) {
  require rivalries.is_index_of(rules.groups, implied, relevant)
  require rules.has_consequences(relevant, label)
  require every held in contested { implied.has(held) }
  require every rival: Text {
    rivals.has(rival) == any held in contested { rivalries.lists(held, rival) }
  }

  claim rules.leads_to_any(label, rivals) == rules.leads_to_rival_of(label, contested)
}

proof fn search_finds_the_opposing(
  rules: Rules,
  backward: Implications,
  label: Text,
  rivals: [Text],
) {
  require backward.leads_back_to(label, rules.implications)
  claim rules.leads_to_any(label, rivals) == any rival in rivals { backward.leads_to(rival, label) }
}

proof fn halves_oppose(rules: Rules, label: Text, option: Text, ours: [Text], theirs: [Text]) {
  require every rival in ours {
    every held in theirs { rules.groups.are_rivals(held, rival) }
  }

  claim if rules.leads_to_any(label, ours) and rules.leads_to_any(option, theirs) {
    rules.opposes(label, option)
  }
}
