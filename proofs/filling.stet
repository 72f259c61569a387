// Lemmas that tie the filling of groups to what specs/defaults.stet says of it.

part of labelsets

spec fn choices_in(labels: Reasons) -> [Text] {
  labels.keys().filter(label => is_chosen(labels, label))
}

// Whether this has all that `is_consistent` asks of a set but its required groups, and its holders
// tell whether it has those.
spec fn Rules.is_draft(self, draft: Draft) -> Bool {
  opaque
  chosen = draft.choices.keys()
  (every label: Text { draft.choices.has(label) == is_chosen(draft.labels, label) })
    and has_all_implied(draft.labels, @implications)
    and names_supports(draft.labels, @implications)
    and @is_filled(draft.labels, chosen, @defaults_taken(chosen))
    and @groups.has_no_rivals(draft.labels)
    and (every label, _ in draft.labels { @current_name(label) == label })
    and (every label: Text { draft.labels.has(label) == @ends_up_with(chosen, label) })
    and @groups.are_held_by(draft.holders, draft.labels)
    and @groups.has_all_required(draft.labels) == @fills_groups(chosen)
    and @fills_groups(chosen) == every id, group in @groups.all {
      if group.is_required { draft.holders.has(id) }
    }
}

spec fn Rules.is_one_default_more(self, labels: Reasons, before: Reasons, next: Taken) -> Bool {
  opaque
  (every label: Text {
    labels.has(label) == (before.has(label) or @implications.leads_to(next.label, label))
  })
    and (every label: Text {
      every group: Text {
        is_default_for(labels, label, group)
          == (is_default_for(before, label, group) or (label == next.label and group == next.group))
      }
    })
    and every label: Text {
      every other: Text {
        is_implied_by_default(labels, label, other)
          == (is_implied_by_default(before, label, other)
            or (other == next.label and other != label and @implications.leads_to(other, label)))
      }
    }
}

spec fn Rules.has_room_for(self, labels: Reasons, candidate: Str) -> Bool {
  opaque
  not @has_rivals(label => labels.has(label) or @implications.leads_to(candidate, label))
}

// Only what the choices give matters, and not how they're ordered or spelled.
proof fn same_labels_take_same_defaults(rules: Rules, ours: [Text], theirs: [Text]) {
  require every label: Text {
    rules.follows_from(ours, label) == rules.follows_from(theirs, label)
  }

  claim rules.defaults_taken(ours) == rules.defaults_taken(theirs)
  claim every label: Text {
    rules.ends_up_with(ours, label) == rules.ends_up_with(theirs, label)
  }

  claim rules.fills_groups(ours) == rules.fills_groups(theirs)

  first_rules_take_same_defaults(rules, ours, theirs, rules.defaults.size)
}

proof fn first_rules_take_same_defaults(rules: Rules, ours: [Text], theirs: [Text], count: Int) {
  require every label: Text {
    rules.follows_from(ours, label) == rules.follows_from(theirs, label)
  }

  claim rules.taken_by_first(count, ours) == rules.taken_by_first(count, theirs)

  if rules.defaults.get(count - 1) is some(offered) {
    first_rules_take_same_defaults(rules, ours, theirs, count - 1)
    spec earlier = rules.taken_by_first(count - 1, ours)
    prove every label: Text {
      rules.gives(ours, earlier, label) == rules.gives(theirs, earlier, label)
    }

    prove every label: Text {
      rules.fits(ours, earlier, label) == rules.fits(theirs, earlier, label)
    }
  }
}

proof fn choices_settle(rules: Rules, choices: Set<Text>, labels: Reasons) {
  require rules.is_made_by(labels, label => choices.has(label))
  require every label in choices { rules.current_name(label) == label }
  claim rules.is_filled(labels, choices_in(labels), [])
  claim every label: Text {
    labels.has(label) == rules.follows_from(choices.keys(), label)
  }

  claim every filled: Reasons {
    rules.is_filled(filled, choices_in(labels), rules.defaults_taken(choices_in(labels)))
      == rules.is_filled(filled, choices.keys(), rules.defaults_taken(choices.keys()))
  }

  prove every label: Text { choices_in(labels).has(label) == choices.has(label) }
  prove every label: Text {
    labels.has(label) == rules.follows_from(choices.keys(), label)
  }

  prove every label: Text {
    labels.has(label) == rules.follows_from(choices_in(labels), label)
  }

  same_labels_take_same_defaults(rules, choices_in(labels), choices.keys())
}

proof fn one_default_more(
  rules: Rules,
  chosen: [Text],
  earlier: [Taken],
  next: Taken,
  before: Reasons,
  labels: Reasons,
) {
  require rules.is_filled(before, chosen, earlier)
    and rules.is_one_default_more(labels, before, next)
  claim rules.is_filled(labels, chosen, earlier + [next])
}

proof fn sole_labels_are_holders(exclusions: Groups, labels: Reasons, holders: Holders) {
  require exclusions.has_no_rivals(labels)
  require every id, holder in holders { labels.has(holder) and exclusions.has(id, holder) }
  require every label, _ in labels {
    every id: GroupId {
      if exclusions.has(id, label) { holders.has(id) }
    }
  }

  claim exclusions.are_held_by(holders, labels)
}

proof fn room_agrees(
  rules: Rules,
  chosen: [Text],
  taken: [Taken],
  labels: Reasons,
  holders: Holders,
) {
  require rules.is_filled(labels, chosen, taken) and rules.groups.are_held_by(holders, labels)
  claim every id: GroupId { holders.has(id) == rules.occupies(chosen, taken, id) }
  claim every label: Text {
    rules.has_room_for(labels, label) == rules.fits(chosen, taken, label)
  }

  prove every id, holder in holders { labels.has(holder) and rules.groups.has(id, holder) }
}

// Labels that have their holders include no rivals, so any pair of rivals has a newcomer in it.
proof fn only_newcomers_make_rivals(
  rules: Rules,
  labels: Reasons,
  holders: Holders,
  candidate: Text,
  newcomers: Set<Text>,
) {
  require candidate.size <= Size.max_items()
  require rules.groups.are_held_by(holders, labels)
  require every label: Text {
    newcomers.has(label)
      == (rules.implications.leads_to(candidate, label) and not labels.has(label))
  }

  claim obstacles.any_meets_rival(rules.groups, holders, newcomers)
    == not rules.has_room_for(labels, candidate)

  prove every id, holder in holders { labels.has(holder) and rules.groups.has(id, holder) }
  prove every id: GroupId {
    every a: Text {
      every b: Text {
        if a != b and rules.groups.has(id, a) and rules.groups.has(id, b) {
          rules.groups.are_rivals(a, b)
        }
      }
    }
  }
}

proof fn defaults_have_current_names(rules: Rules, chosen: [Text], count: Int) {
  claim every source in rules.taken_by_first(count, chosen) {
    rules.current_name(source.label) == source.label
  }

  if rules.defaults.get(count - 1) is some(offered) {
    defaults_have_current_names(rules, chosen, count - 1)
    prove every label in offered.labels { rules.current_name(label) == label }
  }
}

proof fn filling_is_sound(
  rules: Rules,
  chosen: [Text],
  settled: Reasons,
  labels: Reasons,
  holders: Holders,
) {
  spec taken = rules.defaults_taken(chosen)

  require explains(settled, rules.implications) and agree_on_choices(labels, settled)
  require rules.is_filled(labels, chosen, taken) and rules.groups.are_held_by(holders, labels)

  claim has_all_implied(labels, rules.implications)
  claim names_supports(labels, rules.implications)
  claim rules.groups.has_no_rivals(labels)
  claim every label, _ in labels { rules.current_name(label) == label }
  claim every label: Text { labels.has(label) == rules.ends_up_with(chosen, label) }
  claim rules.groups.has_all_required(labels) == rules.fills_groups(chosen)
  claim rules.fills_groups(chosen) == every id, group in rules.groups.all {
    if group.is_required { holders.has(id) }
  }

  defaults_have_current_names(rules, chosen, rules.defaults.size)
  implications.chains_end_in_a_rule(rules.implications)
  prove every id, holder in holders { labels.has(holder) and rules.groups.has(id, holder) }
}

proof fn reasons_name_the_groups(rules: Rules, chosen: [Text], labels: Reasons, label: Text) {
  spec taken = rules.defaults_taken(chosen)

  require rules.is_filled(labels, chosen, taken)
  require labels.has(label) and not rules.follows_from(chosen, label)

  claim every source: Text {
    if is_implied_by_default(labels, label, source) { labels.has(source) }
  }

  claim any group: Text { reasons.comes_with(labels, label, group) }
  claim every group: Text {
    reasons.comes_with(labels, label, group) == any source in taken {
      source.group == group and rules.implications.leads_to(source.label, label)
    }
  }

  prove every source in taken { is_default_for(labels, source.label, source.group) }
}
