// Harms that must never happen. They're worded without the rules for displacing or the list of
// faults, so a mistake that `apply` shares with meaning.stet would still show here.

part of labelsets

// If doing just what was asked leaves a valid set, nothing is refused and nothing else is lost.
pub proof fn a_harmless_edit_is_taken_as_it_is(
  rules: Rules,
  chosen: List<Text>,
  add: List<Text>,
  remove: List<Text>,
) {
  spec asked = Edit { rules, chosen, add, remove }

  require asked.is_harmless()

  claim rules.apply(chosen, add, remove).displaced.is_empty()

  harmless_edit_has_no_fault(asked)
}

spec fn Edit.is_harmless(self) -> Bool {
  @rules.allow(label => @holds(label) or @brings_in(label)) and every label: Text {
    if @removes(label) { not @holds(label) and not @brings_in(label) }
  }
}

// A choice is never displaced if it could stand beside everything that the edit brings in.
pub proof fn nothing_is_lost_needlessly(
  rules: Rules,
  chosen: List<Text>,
  add: List<Text>,
  remove: List<Text>,
) {
  claim if rules.apply(chosen, add, remove) returns outcome {
    every lost in outcome.displaced {
      outcome.set.has(lost.by) and rules.follows_from(add, lost.by) and any label: Text {
        rules.implications.leads_to(lost.label, label) and rules.groups.are_rivals(label, lost.by)
      }
    }
  }
}

// While a choice that isn't removed gives a refusing group a label, nothing else gets into it.
pub proof fn no_group_overrides_one_that_refuses(
  rules: Rules,
  chosen: List<Text>,
  add: List<Text>,
  remove: List<Text>,
  id: GroupId,
  holder: Text,
) {
  spec asked = Edit { rules, chosen, add, remove }

  require asked.holds(holder) and rules.groups.has(id, holder)
  require rules.groups.all[id].policy is :refuse

  claim if rules.apply(chosen, add, remove) returns outcome {
    every label: Text {
      if outcome.set.has(label) and rules.groups.has(id, label) { asked.holds(label) }
    }
  }

  newcomer_is_vetoed(asked, id, holder)
  if rules.apply(chosen, add, remove) returns outcome {
    labels_follow_from_choices(rules, outcome.set)
  }
}

// Saving only the choices loses nothing: they're accepted again, and give the same labels.
pub proof fn saved_choices_load_again(rules: Rules, set: LabelSet) {
  require rules.is_consistent(set)
  claim rules.check(set.chosen()) succeeds
  claim if rules.check(set.chosen()) returns loaded {
    every label: Text {
      loaded.has(label) == set.has(label)
        and is_chosen(loaded.reasons, label) == is_chosen(set.reasons, label)
    }
  }

  labels_follow_from_choices(rules, set)
  if set.chosen() returns saved {
    prove every label: Text {
      rules.renames.is_named(saved, label) == is_chosen(set.reasons, label)
    }

    prove every label: Text { rules.follows_from(saved, label) == set.has(label) }
    prove rules.allow(label => rules.follows_from(saved, label))
    if rules.check(saved) returns loaded { labels_follow_from_choices(rules, loaded) }
  }
}

// Nobody is told to mend a label that works: if an accepted set has it, it isn't reported.
pub proof fn no_label_in_use_is_unusable(rules: Rules, set: LabelSet) {
  require rules.is_consistent(set)
  claim if rules.unusable() returns listed {
    every found in listed { not set.has(found.label) }
  }

  prove every label, _ in set.reasons {
    not rules.leads_to_rivals(label) and every id: GroupId { not rules.rules_out(label, id) }
  } by {
    label_in_use_is_sound(rules, set, label)
  }
}

// Nobody is told to mend a name that's retired.
pub proof fn no_retired_name_is_unusable(rules: Rules) {
  claim if rules.unusable() returns listed {
    every found in listed { rules.current_name(found.label) == found.label }
  }

  prove every label: Text {
    if rules.leads_to_rivals(label) or any id: GroupId { rules.rules_out(label, id) } {
      rules.current_name(label) == label
    }
  } by {
    retired_name_is_in_no_clash(rules, label)
  }
}

// The same choices are never taken for different sets, however they're ordered, repeated or
// spelled. Different choices are never taken for the same set.
pub proof fn sets_are_equal_when_their_choices_are(
  rules: Rules,
  ours: List<Text>,
  theirs: List<Text>,
) {
  claim if rules.check(ours) returns our_set and rules.check(theirs) returns their_set {
    (our_set == their_set) == every label: Text {
      rules.renames.is_named(ours, label) == rules.renames.is_named(theirs, label)
    }
  }
}
