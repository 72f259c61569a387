// Lemmas for harms.stet.

part of labelsets

proof fn harmless_edit_has_no_fault(asked: Edit) {
  require asked.is_harmless()
  claim asked.first_fault() is none
  claim every label: Text { not asked.displaces(label) }

  // Both sides of a contest would be in the set, so there's none, and nothing is displaced.
  prove every contest: Contest { not asked.causes(contest) }
  prove every label: Text {
    asked.leaves(label) == (asked.holds(label) or asked.brings_in(label))
  }
}

proof fn newcomer_is_vetoed(asked: Edit, id: GroupId, holder: Text) {
  require holder.size <= Size.max_items()
  require asked.holds(holder) and asked.rules.groups.has(id, holder)
  require asked.rules.groups.all[id].policy is :refuse
  claim every newcomer: Text {
    if asked.leaves(newcomer)
        and asked.rules.groups.has(id, newcomer)
        and not asked.holds(newcomer) {
      asked.is_vetoed()
    }
  } by {
    // A label that wasn't held can only have come with the additions.
    prove asked.brings_in(newcomer)
    prove asked.is_vetoed_in(Contest { group: id, holder, newcomer })
  }
}

proof fn labels_follow_from_choices(rules: Rules, set: LabelSet) {
  require explains(set.reasons, rules.implications)
  claim every label: Text {
    set.has(label) == any source: Text {
      is_chosen(set.reasons, source) and rules.implications.leads_to(source, label)
    }
  }

  prove every label, reason in set.reasons {
    if reason.is_chosen {
      is_chosen(set.reasons, label) and rules.implications.leads_to(label, label)
    } else {
      is_implied_by(set.reasons, label, reason.implied_by[0])
    }
  }
}

proof fn label_in_use_is_sound(rules: Rules, set: LabelSet, label: Text) {
  require rules.is_consistent(set) and set.reasons.has(label)
  claim not rules.leads_to_rivals(label)
  claim every id: GroupId { not rules.rules_out(label, id) }

  labels_follow_from_choices(rules, set)
  prove every source: Text {
    every from: Text {
      every to: Text {
        if rules.implications.leads_to(source, from) and rules.implications.leads_to(from, to) {
          rules.implications.leads_to(source, to)
        }
      }
    }
  } by {
    implications.chains_join(rules.implications, source, from)
  }

  prove every from, _ in set.reasons {
    every to: Text {
      if rules.implications.leads_to(from, to) { set.reasons.has(to) }
    }
  }

  prove every option, _ in set.reasons { not rules.clash(label, option) }
}

proof fn retired_name_is_in_no_clash(rules: Rules, name: Text) {
  require name.size <= Size.max_items()
  claim if rules.current_name(name) != name {
    not rules.leads_to_rivals(name) and every id: GroupId { not rules.rules_out(name, id) }
  } by {
    implications.only_sources_lead_on(rules.implications, name)
  }
}
