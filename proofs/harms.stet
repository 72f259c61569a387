// Lemmas for specs/harms.stet.

part of labelsets

proof fn harmless_edit_has_no_fault(asked: Edit) {
  require asked.is_harmless()
  claim asked.first_fault() is none
  claim every label: Text { not asked.displaces(label) }

  // Both sides of a contest would be in the set, so there's none, and nothing is displaced.
  prove every contest: Contest { not asked.causes(contest) }
  prove every label: Text {
    asked.leaves(label) == (asked.holds(label) or asked.brings_in(label))
  }

  choices_give_what_is_left(asked)
  full_groups_take_no_defaults(asked.rules, asked.choices())
}

proof fn needless_reset_has_no_fault(asked: Edit) {
  spec rules = asked.rules

  require asked.add.size == 0 and asked.remove.size == 0
  require every name in asked.reset { rules.can_reset(name) }
  require every label: Text {
    not (asked.resets(label) and rules.follows_from(asked.chosen, label))
  }

  require not rules.has_rivals(label => rules.follows_from(asked.chosen, label))
  require rules.fills_groups(asked.chosen)

  claim asked.first_fault() is none
  claim every label: Text { not asked.displaces(label) }
  claim every label: Text {
    asked.keeps(label) == rules.renames.is_named(asked.chosen, label)
  }

  prove every contest: Contest { not asked.causes(contest) }
  prove every label: Text {
    asked.leaves(label) == rules.follows_from(asked.chosen, label)
  }

  choices_give_what_is_left(asked)
  same_labels_take_same_defaults(rules, asked.choices(), asked.chosen)
}

proof fn newcomer_is_vetoed(asked: Edit, id: GroupId, holder: Text) {
  require holder.size <= Size.max_items()
  require asked.holds(holder) and asked.rules.groups.has(id, holder)
  require asked.rules.groups.all[id].policy is :refuse
  require not asked.removes(holder) and not asked.resets(holder)
  claim every newcomer: Text {
    if asked.leaves(newcomer)
        and asked.rules.groups.has(id, newcomer)
        and not asked.holds(newcomer) {
      asked.is_vetoed()
    }
  } by {
    // A label that wasn't held can only have come with the additions.
    prove asked.brings_in(newcomer)
    prove asked.is_vetoed_in(Contest { group: id, holder, newcomer })
  }
}

proof fn rivals_are_not_withdrawn(asked: Edit, conflict: Conflict) {
  require asked.first_fault() is some(:rival_additions | :other_conflict)
  require asked.has_conflict(conflict)
  claim every label in [conflict.first.label, conflict.second.label] {
    if asked.removes(label) or asked.resets(label) { asked.brings_in(label) }
  }

  prove every rival in [conflict.first, conflict.second] {
    if asked.rules.is_due_to(rival, choice => asked.adds(choice)) { asked.brings_in(rival.label) }
  } by {
    if rival.reason.implied_by.first() is some(source) { prove rival.reason.implied_by.has(source) }
  }
}

proof fn full_groups_take_no_defaults(rules: Rules, chosen: [Text]) {
  require rules.has_all_required(label => rules.follows_from(chosen, label))
  claim rules.defaults_taken(chosen).size == 0 and rules.fills_groups(chosen)
  claim every label: Text {
    rules.ends_up_with(chosen, label) == rules.follows_from(chosen, label)
  }

  occupied_groups_take_none(rules, chosen, rules.defaults.size)
}

proof fn occupied_groups_take_none(rules: Rules, chosen: [Text], count: Int) {
  require every offered in rules.defaults { rules.occupies(chosen, [], offered.group) }
  claim rules.taken_by_first(count, chosen) == []

  if count > 0 { occupied_groups_take_none(rules, chosen, count - 1) }
}

proof fn no_choice_gives_a_default(rules: Rules, chosen: [Text], count: Int) {
  claim every source in rules.taken_by_first(count, chosen) {
    not rules.follows_from(chosen, source.label)
  }

  if count > 0 { no_choice_gives_a_default(rules, chosen, count - 1) }
}

proof fn choices_give_their_labels(rules: Rules, set: LabelSet) {
  require names_supports(set.reasons, rules.implications)
  claim every source: Text {
    every label: Text {
      if is_chosen(set.reasons, source) and rules.implications.leads_to(source, label) {
        set.reasons.has(label)
      }
    }
  }
}

proof fn saved_choices_make_the_set(rules: Rules, set: LabelSet, saved: [Text]) {
  require rules.is_consistent(set)
  require every label: Text { saved.has(label) == is_chosen(set.reasons, label) }
  claim every label: Text {
    rules.renames.is_named(saved, label) == is_chosen(set.reasons, label)
  }

  claim not rules.has_rivals(label => rules.follows_from(saved, label))
    and rules.fills_groups(saved)

  prove every label: Text { saved.has(label) == set.choices.keys().has(label) }

  same_labels_take_same_defaults(rules, saved, set.choices.keys())
  prove every label: Text { rules.ends_up_with(saved, label) == set.reasons.has(label) }
  prove every label: Text {
    if rules.follows_from(saved, label) { rules.ends_up_with(saved, label) }
  }
}

proof fn choices_decide_the_rest(rules: Rules, ours: LabelSet, theirs: LabelSet) {
  require rules.is_consistent(ours) and rules.is_consistent(theirs)
  claim if every label: Text {
    is_chosen(ours.reasons, label) == is_chosen(theirs.reasons, label)
  } {
    agree_on_choices(ours.reasons, theirs.reasons)
      and agree_on_defaults(ours.reasons, theirs.reasons)
      and every label: Text { ours.reasons.has(label) == theirs.reasons.has(label) }
  } by {
    prove every label: Text {
      ours.choices.keys().has(label) == theirs.choices.keys().has(label)
    }

    same_labels_take_same_defaults(rules, ours.choices.keys(), theirs.choices.keys())
  }
}

proof fn full_set_stays_consistent(rules: Rules, plain: Rules, set: LabelSet) {
  require plain.is_without_defaults(rules) and plain.is_consistent(set)
  claim rules.is_consistent(set)

  spec chosen = set.choices.keys()
  prove every label: Text { set.reasons.has(label) == rules.follows_from(chosen, label) }
  full_groups_take_no_defaults(rules, chosen)
}

proof fn defaults_add_no_fault(asked: Edit, plain: Edit) {
  require plain.rules.is_without_defaults(asked.rules)
  require asked.chosen == plain.chosen and asked.add == plain.add and asked.remove == plain.remove
  require asked.reset.size == 0 and plain.reset.size == 0
  claim plain.first_fault() is some(:missing) or asked.first_fault() == plain.first_fault()
  claim plain.first_fault() is not some(:comes_with_default)
  claim every label: Text { asked.displaces(label) == plain.displaces(label) }

  prove every label: Text { asked.holds(label) == plain.holds(label) }
  prove every label: Text { asked.brings_in(label) == plain.brings_in(label) }
  prove every label: Text {
    every contest: Contest { asked.drops(label, contest) == plain.drops(label, contest) }
  }

  prove every label: Text { asked.displaces(label) == plain.displaces(label) }
  prove every label: Text { asked.leaves(label) == plain.leaves(label) }
  prove asked.is_vetoed() == plain.is_vetoed()

  choices_give_what_is_left(asked)
  choices_give_what_is_left(plain)
  prove every label: Text { plain.ends_up_with(label) == plain.leaves(label) }
  if plain.rules.fills_groups(plain.choices()) {
    full_groups_take_no_defaults(asked.rules, asked.choices())
  }
}

proof fn label_in_use_is_sound(rules: Rules, set: LabelSet, label: Text) {
  require rules.is_consistent(set) and set.reasons.has(label)
  claim not rules.clashes_by_itself(label)
  claim every id: GroupId { not rules.rules_out(label, id) }

  prove every other: Text {
    set.reasons.has(other) == rules.ends_up_with(set.choices.keys(), other)
  }

  prove every source: Text {
    every from: Text {
      every to: Text {
        if rules.implications.leads_to(source, from) and rules.implications.leads_to(from, to) {
          rules.implications.leads_to(source, to)
        }
      }
    }
  } by {
    implications.chains_join(rules.implications, source, from)
  }

  prove every from, _ in set.reasons {
    every to: Text {
      if rules.implications.leads_to(from, to) { set.reasons.has(to) }
    }
  }

  prove every option, _ in set.reasons { not rules.clash(label, option) }
}

proof fn retired_name_is_in_no_clash(rules: Rules, name: Text) {
  require name.size <= Size.max_items()
  claim if rules.current_name(name) != name {
    not rules.clashes_by_itself(name) and every id: GroupId { not rules.rules_out(name, id) }
  } by {
    implications.only_sources_lead_on(rules.implications, name)
  }
}
