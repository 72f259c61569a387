// Lemmas that tie each stage of `apply` to what specs/edits.stet says of the edit.

part of labelsets

// Whether these are the labels and reasons that the choices which pass this test give.
spec fn Rules.is_made_by(self, labels: Reasons, is_choice: fn(Text) -> Bool) -> Bool {
  explains(labels, @implications)
    and (every label: Text { is_chosen(labels, label) == is_choice(label) })
    and every label: Text {
      labels.has(label)
        == any source: Text { is_choice(source) and @implications.leads_to(source, label) }
    }
}

// Whether these have just the labels that the edit removes, and those that it resets.
spec fn Edit.has_withdrawals(self, withdrawn: Withdrawals) -> Bool {
  every label: Text {
    withdrawn.removed.has(label) == @removes(label)
      and withdrawn.reset(@rules.groups, label) == @resets(label)
  }
}

proof fn additions_agree(asked: Edit, incoming: Reasons) {
  require asked.rules.is_made_by(incoming, label => asked.adds(label))
  claim every label: Text { incoming.has(label) == asked.brings_in(label) }
  claim asked.rules.groups.has_no_rivals(incoming) == not asked.brings_in_rivals()
  claim every conflict: Conflict {
    if asked.brings_in_rivals() and asked.rules.groups.is_conflict_in(incoming, conflict) {
      asked.has_conflict(conflict)
    }
  }
}

proof fn contests_agree(asked: Edit, contested: Contests) {
  require asked.rules.is_made_by(contested.held, label => asked.keeps(label))
  require every label: Text { contested.incoming.has(label) == asked.brings_in(label) }
  require contested.are_all_in(asked.rules.groups)
  claim every contest: Contest { contested.all.has(contest) == asked.causes(contest) }
  claim every label: Text {
    contested.any_contest_drops(asked.rules.groups, label) == asked.displaces(label)
  }

  claim every lost: Displaced {
    if contested.justify(asked.rules.groups, lost) { asked.justifies(lost) }
  }

  prove every contest in contested.all {
    every label: Text {
      contested.contest_drops(asked.rules.groups, contest, label) == asked.drops(label, contest)
    }
  }
}

proof fn results_agree(asked: Edit, labels: Reasons) {
  require asked.rules.is_made_by(labels, label => asked.chooses(label))
  claim every label: Text { labels.has(label) == asked.leaves(label) }
  claim asked.rules.groups.has_no_rivals(labels) == not asked.leaves_rivals()
  claim every label, reason in labels {
    asked.rules.is_due_to(Rival { label, reason }, choice => asked.chooses(choice))
  }
}

proof fn choices_give_what_is_left(asked: Edit) {
  claim every label: Text {
    asked.rules.follows_from(asked.choices(), label) == asked.leaves(label)
  }

  prove every label: Text {
    asked.rules.renames.is_named(asked.choices(), label) == asked.chooses(label)
  }
}

proof fn filling_agrees(asked: Edit, remaining: Set<Text>) {
  spec rules = asked.rules

  require every label: Text { remaining.has(label) == asked.chooses(label) }

  claim every label in remaining { rules.current_name(label) == label }
  claim every label: Text {
    rules.follows_from(remaining.keys(), label) == asked.leaves(label)
  }

  claim rules.defaults_taken(remaining.keys()) == rules.defaults_taken(asked.choices())
  claim every label: Text {
    rules.ends_up_with(remaining.keys(), label) == asked.ends_up_with(label)
  }

  claim rules.fills_groups(remaining.keys()) == rules.fills_groups(asked.choices())

  choices_give_what_is_left(asked)
  prove every label in remaining { rules.current_name(label) == label }
  prove every label: Text {
    rules.follows_from(remaining.keys(), label) == asked.leaves(label)
  }

  same_labels_take_same_defaults(rules, remaining.keys(), asked.choices())
}

// A holder that stays meets the newcomer, since additions are never displaced.
proof fn blocks_agree(asked: Edit, contested: Contests, labels: Reasons, withdrawn: Withdrawals) {
  require every contest: Contest { contested.all.has(contest) == asked.causes(contest) }
  require every label: Text { labels.has(label) == asked.leaves(label) }
  require asked.has_withdrawals(withdrawn)
  claim if contested.block(asked.rules.groups, labels, withdrawn) {
    asked.is_vetoed() or asked.leaves_rivals()
  } else {
    not asked.is_vetoed()
  }

  prove every contest in contested.all {
    asked.leaves(contest.newcomer)
      and asked.rules.groups.are_rivals(contest.holder, contest.newcomer)
  }
}

proof fn contest_reports_agree(
  asked: Edit,
  contested: Contests,
  labels: Reasons,
  withdrawn: Withdrawals,
) {
  require not asked.brings_in_rivals()
  require asked.rules.is_made_by(contested.held, label => asked.keeps(label))
  require asked.rules.is_made_by(contested.incoming, label => asked.adds(label))
  require asked.rules.is_made_by(labels, label => asked.chooses(label))
  require every contest: Contest { contested.all.has(contest) == asked.causes(contest) }
  require asked.has_withdrawals(withdrawn)
  claim every conflict: Conflict {
    if contested.report(asked.rules.groups, labels, withdrawn, conflict) {
      asked.has_conflict(conflict)
    }
  }

  prove every label: Text { labels.has(label) == asked.leaves(label) }
  prove every contest in contested.all {
    asked.causes(contest)
      and asked.rules.groups.are_rivals(contest.holder, contest.newcomer)
      and not asked.brings_in(contest.holder)
  }
}

// A rival of a label that's brought in is in a contest, so any other conflict was there before.
proof fn old_conflicts_agree(
  asked: Edit,
  contested: Contests,
  labels: Reasons,
  withdrawn: Withdrawals,
) {
  require not asked.brings_in_rivals()
  require asked.rules.is_made_by(labels, label => asked.chooses(label))
  require every contest: Contest { contested.all.has(contest) == asked.causes(contest) }
  claim every conflict: Conflict {
    if not contested.block(asked.rules.groups, labels, withdrawn)
        and asked.rules.groups.is_conflict_in(labels, conflict) {
      asked.has_conflict(conflict)
    }
  }

  spec groups = asked.rules.groups
  prove every label, _ in labels { asked.holds(label) or asked.brings_in(label) }
  prove every id: GroupId {
    every holder: Text {
      every newcomer: Text {
        if groups.has(id, holder)
            and groups.has(id, newcomer)
            and holder != newcomer
            and labels.has(holder)
            and asked.brings_in(newcomer) {
          contested.block(groups, labels, withdrawn)
        }
      }
    }
  } by {
    prove groups.are_rivals(holder, newcomer)
    prove asked.causes(Contest { group: id, holder, newcomer })
  }
}
