// Harms that must never happen. They're worded without the rules for displacing or the list of
// faults, so a mistake that `apply` shares with specs/edits.stet would still show here.

part of labelsets

// If doing just what was asked leaves a valid set with no need of defaults, nothing is refused and
// nothing else is lost.
pub proof fn a_harmless_edit_is_taken_as_it_is(
  rules: Rules,
  chosen: List<Text>,
  add: List<Text>,
  remove: List<Text>,
  reset: List<Text>,
) {
  spec asked = Edit { rules, chosen, add, remove, reset }

  require asked.is_harmless()

  claim not (rules.apply(chosen, add, remove, reset) fails)
  claim if rules.apply(chosen, add, remove, reset) returns outcome { outcome.displaced.is_empty() }

  harmless_edit_has_no_fault(asked)
  if rules.apply(chosen, add, remove, reset) returns outcome
      and outcome.displaced.first() is some(lost) {
    prove asked.displaces(lost.label)
  }
}

spec fn Edit.is_harmless(self) -> Bool {
  @rules.allow(label => @holds(label) or @brings_in(label))
    and (every name in @reset { @rules.can_reset(name) })
    and every label: Text {
      if @forbids(label) { not @holds(label) and not @brings_in(label) }
    }
}

// A choice is never displaced if it could stand beside everything that the edit brings in.
pub proof fn nothing_is_lost_needlessly(
  rules: Rules,
  chosen: List<Text>,
  add: List<Text>,
  remove: List<Text>,
  reset: List<Text>,
) {
  claim if rules.apply(chosen, add, remove, reset) returns outcome {
    every lost in outcome.displaced {
      outcome.set.has(lost.by) and rules.follows_from(add, lost.by) and any label: Text {
        rules.implications.leads_to(lost.label, label) and rules.groups.are_rivals(label, lost.by)
      }
    }
  }
}

// While a choice that isn't removed or reset gives a refusing group a label, no choice gets another
// into it. Nor does a default, unless another group has displaced every choice that gave the first.
// This leaves out a label that's itself removed or reset, which the group doesn't defend.
pub proof fn no_group_overrides_one_that_refuses(
  rules: Rules,
  chosen: List<Text>,
  add: List<Text>,
  remove: List<Text>,
  reset: List<Text>,
  id: GroupId,
  holder: Text,
) {
  spec asked = Edit { rules, chosen, add, remove, reset }

  require asked.holds(holder) and rules.groups.has(id, holder)
  require rules.groups.all[id].policy is :refuse
  require not asked.removes(holder) and not asked.resets(holder)

  claim if rules.apply(chosen, add, remove, reset) returns outcome {
    every label: Text {
      if outcome.set.has(label) and rules.groups.has(id, label) {
        asked.holds(label) or (not asked.leaves(label) and not asked.leaves(holder))
      }
    }
  }

  newcomer_is_vetoed(asked, id, holder)
  if rules.apply(chosen, add, remove, reset) returns outcome {
    choices_give_their_labels(rules, outcome.set)

    prove if asked.leaves(holder) { outcome.set.reasons.has(holder) }
  }
}

// Nobody is told that a label is in the way when they've just removed or reset it, unless their own
// additions bring it back.
pub proof fn what_is_taken_out_is_in_no_conflict(
  rules: Rules,
  chosen: List<Text>,
  add: List<Text>,
  remove: List<Text>,
  reset: List<Text>,
) {
  spec asked = Edit { rules, chosen, add, remove, reset }

  claim if rules.apply(chosen, add, remove, reset) fails :conflict(conflict) {
    every label in [conflict.first.label, conflict.second.label] {
      if asked.removes(label) or asked.resets(label) { asked.brings_in(label) }
    }
  }

  if rules.apply(chosen, add, remove, reset) fails :conflict(conflict) {
    rivals_are_not_withdrawn(asked, conflict)
  }
}

// Saving only the choices loses nothing: they're accepted again, and give an equal set.
pub proof fn saved_choices_load_again(rules: Rules, set: LabelSet) {
  require rules.is_consistent(set)
  claim rules.check(set.chosen()) succeeds
  claim if rules.check(set.chosen()) returns loaded {
    loaded == set and every label: Text {
      loaded.has(label) == set.has(label)
        and is_chosen(loaded.reasons, label) == is_chosen(set.reasons, label)
    }
  }

  if set.chosen() returns saved {
    saved_choices_make_the_set(rules, set, saved)
    if rules.check(saved) returns loaded { choices_decide_the_rest(rules, loaded, set) }
  }
}

// Retiring a name never changes what a set says about it: it's there just when its label is.
pub proof fn a_set_answers_to_every_name(
  rules: Rules,
  chosen: List<Text>,
  add: List<Text>,
  remove: List<Text>,
  reset: List<Text>,
  name: Text,
) {
  spec label = rules.current_name(name)

  claim if rules.check(chosen) returns set {
    set.has(name) == set.has(label) and set.has(name) == set.labels().has(label)
  }

  claim if rules.apply(chosen, add, remove, reset) returns outcome {
    outcome.set.has(name) == outcome.set.has(label)
      and outcome.set.has(name) == outcome.set.labels().has(label)
  }
}

// A default in use is never saved as a choice that nobody made.
pub proof fn no_default_is_saved(rules: Rules, set: LabelSet) {
  require rules.is_consistent(set)
  claim if set.chosen() returns saved {
    every label in saved {
      every group: Text { not is_default_for(set.reasons, label, group) }
    }
  }

  no_choice_gives_a_default(rules, set.choices.keys(), rules.defaults.size)
  prove every label in set.choices { rules.follows_from(set.choices.keys(), label) }
}

// A reset is never accepted while the group keeps an old label. An option is saved only if the edit
// added it, and a choice implies one only if an addition does.
pub proof fn nothing_outlasts_a_reset(
  rules: Rules,
  chosen: List<Text>,
  add: List<Text>,
  remove: List<Text>,
  reset: List<Text>,
  id: GroupId,
  option: Text,
) {
  require any name in reset { rules.groups.is_required_as(id, name) }
  require rules.groups.has(id, option)

  claim if rules.apply(chosen, add, remove, reset) returns outcome
      and outcome.set.chosen() returns saved {
    saved.has(option) == rules.renames.is_named(add, option)
  }

  claim if rules.apply(chosen, add, remove, reset) returns outcome {
    every source: Text {
      if is_implied_by(outcome.set.reasons, option, source) { rules.follows_from(add, option) }
    }
  }

  prove withdrawals.is_option_of(rules.groups, reset, option)
}

// Resetting groups that no choice gives a label is never refused, and changes nothing.
pub proof fn a_needless_reset_changes_nothing(rules: Rules, chosen: List<Text>, reset: List<Text>) {
  spec asked = Edit { rules, chosen, add: [], remove: [], reset }

  require every name in reset { rules.can_reset(name) }
  require every label: Text {
    not (asked.resets(label) and rules.follows_from(chosen, label))
  }

  claim not (rules.check(chosen) succeeds and rules.apply(chosen, [], [], reset) fails)
  claim if rules.check(chosen) returns before and rules.apply(chosen, [], [], reset) returns after {
    after.set == before and after.displaced.is_empty()
  }

  if rules.check(chosen) returns before {
    needless_reset_has_no_fault(asked)
    if rules.apply(chosen, [], [], reset) returns after {
      prove if after.displaced.first() is some(lost) { asked.displaces(lost.label) }
      choices_decide_the_rest(rules, after.set, before)
    }
  }
}

// Adding default rules spoils nothing: an edit that was accepted has the same result, and one that
// was refused for anything but a missing group is refused for the same kind of fault. Resets are
// left out, since they need the default rules.
pub proof fn defaults_only_fill_gaps_in_edits(
  rules: Rules,
  plain: Rules,
  chosen: List<Text>,
  add: List<Text>,
  remove: List<Text>,
) {
  require plain.is_without_defaults(rules)
  claim if plain.apply(chosen, add, remove) returns before
      and rules.apply(chosen, add, remove) returns after {
    after.set == before.set and every label: Text {
      after.displaced.any(lost => lost.label == label)
        == before.displaced.any(lost => lost.label == label)
    }
  }

  claim not (plain.apply(chosen, add, remove) succeeds and rules.apply(chosen, add, remove) fails)
  claim if plain.apply(chosen, add, remove) fails before
      and rules.apply(chosen, add, remove) succeeds {
    before is :missing(_, _)
  }

  claim if plain.apply(chosen, add, remove) fails before
      and rules.apply(chosen, add, remove) fails after {
    before is :missing(_, _) or are_same_kind(before, after)
  }

  defaults_add_no_fault(
    Edit { rules, chosen, add, remove },
    Edit { rules: plain, chosen, add, remove },
  )
  if plain.apply(chosen, add, remove) returns before
      and rules.apply(chosen, add, remove) returns after {
    full_set_stays_consistent(rules, plain, before.set)
    choices_decide_the_rest(rules, after.set, before.set)
  }
}

pub proof fn defaults_only_fill_gaps_in_checks(rules: Rules, plain: Rules, chosen: List<Text>) {
  require plain.is_without_defaults(rules)
  claim if plain.check(chosen) returns before and rules.check(chosen) returns after {
    after == before
  }

  claim not (plain.check(chosen) succeeds and rules.check(chosen) fails)
  claim if plain.check(chosen) fails before and rules.check(chosen) succeeds {
    before is :missing(_, _)
  }

  claim if plain.check(chosen) fails before and rules.check(chosen) fails after {
    before is :missing(_, _) or are_same_kind(before, after)
  }

  prove every label: Text {
    plain.follows_from(chosen, label) == rules.follows_from(chosen, label)
  }

  prove every label: Text {
    plain.ends_up_with(chosen, label) == rules.follows_from(chosen, label)
  }

  prove plain.has_rivals(label => plain.follows_from(chosen, label))
    == rules.has_rivals(label => rules.follows_from(chosen, label))

  if plain.check(chosen) returns before {
    full_groups_take_no_defaults(rules, chosen)
    full_set_stays_consistent(rules, plain, before)
    if rules.check(chosen) returns after { choices_decide_the_rest(rules, after, before) }
  }
}

spec fn are_same_kind(before: Refusal, after: Refusal) -> Bool {
  match before {
    :conflict(_) => after is :conflict(_)
    :missing(_, _) => after is :missing(_, _)
    :still_implied(_, _) => after is :still_implied(_, _)
    :added_and_removed(_) => after is :added_and_removed(_)
    :comes_with_default(_, _) => after is :comes_with_default(_, _)
    :no_default(_) => after is :no_default(_)
  }
}

spec fn Rules.is_without_defaults(self, rules: Rules) -> Bool {
  @defaults.size == 0
    and identical(@renames, rules.renames)
    and identical(@implications, rules.implications)
    and identical(@groups, rules.groups)
}

// Nobody is told to mend a label that works: if an accepted set has it, it isn't reported.
pub proof fn no_label_in_use_is_unusable(rules: Rules, set: LabelSet) {
  require rules.is_consistent(set)
  claim if rules.unusable() returns listed {
    every found in listed { not set.has(found.label) }
  }

  no_retired_name_is_unusable(rules)
  prove every label, _ in set.reasons {
    not rules.clashes_by_itself(label) and every id: GroupId { not rules.rules_out(label, id) }
  } by {
    label_in_use_is_sound(rules, set, label)
  }
}

// Nobody is told to mend a name that's retired.
pub proof fn no_retired_name_is_unusable(rules: Rules) {
  claim if rules.unusable() returns listed {
    every found in listed { rules.current_name(found.label) == found.label }
  }

  prove every label: Text {
    if rules.clashes_by_itself(label) or any id: GroupId { rules.rules_out(label, id) } {
      rules.current_name(label) == label
    }
  } by {
    retired_name_is_in_no_clash(rules, label)
  }
}

// The same choices are never taken for different sets, however they're ordered, repeated or
// spelled. Different choices are never taken for the same set.
pub proof fn sets_are_equal_when_their_choices_are(
  rules: Rules,
  ours: List<Text>,
  theirs: List<Text>,
) {
  claim if rules.check(ours) returns our_set and rules.check(theirs) returns their_set {
    (our_set == their_set) == every label: Text {
      rules.renames.is_named(ours, label) == rules.renames.is_named(theirs, label)
    }
  }

  if rules.check(ours) returns our_set and rules.check(theirs) returns their_set {
    choices_decide_the_rest(rules, our_set, their_set)
  }
}
