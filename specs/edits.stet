// What an edit means, label by label, in the words that the claims on `apply` use. It's a
// specification, so it must not call the code that settles an edit.

part of labelsets

data Edit {
  rules: Rules,
  chosen: List<Text>,
  add: List<Text>,
  remove: List<Text>,
  reset: List<Text> = [],
}

spec fn Edit.adds(self, label: Str) -> Bool { @rules.renames.is_named(@add, label) }

spec fn Edit.removes(self, label: Str) -> Bool { @rules.renames.is_named(@remove, label) }

// Whether this label is an option of a group that's reset.
spec fn Edit.resets(self, label: Str) -> Bool {
  withdrawals.is_option_of(@rules.groups, @reset, label)
}

// Whether no choice may give this label after the edit. Additions can undo a reset, but not a
// removal.
spec fn Edit.forbids(self, label: Str) -> Bool {
  @removes(label) or (@resets(label) and not @brings_in(label))
}

spec fn Rules.can_reset(self, name: Str) -> Bool {
  withdrawals.has_default(@groups, @defaults, name)
}

// Whether this is an earlier choice that isn't removed or reset. It may still be displaced.
spec fn Edit.keeps(self, label: Str) -> Bool {
  @rules.renames.is_named(@chosen, label) and not @removes(label) and not @resets(label)
}

// Whether the set has this label after the removals and resets, and before the additions.
spec fn Edit.holds(self, label: Str) -> Bool {
  opaque
  any source: Text {
    @keeps(source) and @rules.implications.leads_to(source, label)
  }
}

spec fn Edit.brings_in(self, label: Str) -> Bool { @rules.follows_from(@add, label) }

// Whether the edit brings in the newcomer, while a different label holds its place in the group.
spec fn Edit.causes(self, contest: Contest) -> Bool {
  @holds(contest.holder)
    and @brings_in(contest.newcomer)
    and contest.holder != contest.newcomer
    and @rules.groups.has(contest.group, contest.holder)
    and @rules.groups.has(contest.group, contest.newcomer)
}

// Whether the group's policy drops this choice to make room for the newcomer.
spec fn Edit.drops(self, choice: Str, contest: Contest) -> Bool {
  opaque
  @keeps(choice) and @causes(contest) and match @rules.groups.all[contest.group].policy {
    :refuse => false
    :displace => choice == contest.holder
    :cascade => @rules.implications.leads_to(choice, contest.holder)
  }
}

spec fn Edit.displaces(self, choice: Str) -> Bool {
  opaque
  any contest: Contest { @drops(choice, contest) }
}

// Whether this label would be chosen after the edit.
spec fn Edit.chooses(self, label: Str) -> Bool {
  @adds(label) or (@keeps(label) and not @displaces(label))
}

// Whether the choices would give this label after the edit.
spec fn Edit.leaves(self, label: Str) -> Bool {
  opaque
  any source: Text {
    @chooses(source) and @rules.implications.leads_to(source, label)
  }
}

// The names of the labels that would be chosen after the edit.
spec fn Edit.choices(self) -> [Text] {
  opaque
  (@chosen + @add).filter(name => @chooses(@rules.current_name(name)))
}

// Whether this label would be in the set after the edit, once its groups are filled.
spec fn Edit.ends_up_with(self, label: Str) -> Bool { @rules.ends_up_with(@choices(), label) }

spec fn Edit.brings_in_rivals(self) -> Bool {
  opaque
  @rules.has_rivals(label => @brings_in(label))
}

// Whether the group refuses the newcomer. It never defends a label that's removed or reset, and it
// makes no difference if another group displaces the holder.
spec fn Edit.is_vetoed_in(self, contest: Contest) -> Bool {
  @causes(contest)
    and @rules.groups.all[contest.group].policy is :refuse
    and not @removes(contest.holder)
    and not @resets(contest.holder)
}

spec fn Edit.is_vetoed(self) -> Bool {
  opaque
  any contest: Contest { @is_vetoed_in(contest) }
}

spec fn Edit.leaves_rivals(self) -> Bool {
  opaque
  @rules.has_rivals(label => @leaves(label))
}

type Fault =
  | no_default
  | added_and_removed
  | rival_additions
  | still_implied
  | other_conflict
  | comes_with_default
  | missing

// The faults are tried in the order that README.md gives.
spec fn Edit.first_fault(self) -> Fault? {
  if any name in @reset { not @rules.can_reset(name) } { return :no_default }
  if any label: Text { @removes(label) and @adds(label) } { return :added_and_removed }
  if @brings_in_rivals() { return :rival_additions }
  if any label: Text { @forbids(label) and @leaves(label) } { return :still_implied }
  if @is_vetoed() or @leaves_rivals() { return :other_conflict }
  if any label: Text { @removes(label) and @ends_up_with(label) } { return :comes_with_default }
  if not @rules.fills_groups(@choices()) { return :missing }
  none
}

// Whether the choice is dropped for the rival, and by the group, that are reported.
spec fn Edit.justifies(self, lost: Displaced) -> Bool {
  opaque
  any contest: Contest {
    @drops(lost.label, contest)
      and contest.newcomer == lost.by
      and @rules.groups.all[contest.group].name == lost.group
  }
}

// Whether the edit has this conflict, with each side in its place and blamed on the right choices.
spec fn Edit.has_conflict(self, conflict: Conflict) -> Bool {
  opaque
  if @brings_in_rivals() {
    return @rules.is_conflict_among(conflict, choice => @adds(choice))
  }

  if @brings_in(conflict.first.label) { return false }

  // Both were there before, so the choices were saved under other rules.
  if not @brings_in(conflict.second.label) {
    return @rules.is_conflict_among(conflict, choice => @chooses(choice))
  }

  @rules.is_due_to(conflict.second, choice => @adds(choice))
    and if @leaves(conflict.first.label) {
      @rules.is_due_to(conflict.first, choice => @chooses(choice))
        and @rules.groups.forbid(conflict)
    } else {
      @rules.is_due_to(conflict.first, choice => @keeps(choice)) and any contest: Contest {
        @is_vetoed_in(contest) and contest.is_named_by(@rules.groups, conflict)
      }
    }
}
