// Finds the labels that their own implications make unusable.

part of labelsets

// A label that no set can have, and why.
pub data Unusable { label: Text, cause: Cause }

pub type Cause =
  // The label and its implications include two rivals.
  | conflict(Conflict)
  // The label would be in a conflict with whichever option of this required group was chosen.
  | rules_out(group: Text)

Unusable is Shown {
  fn text(self) -> Text {
    match @cause {
      :conflict(conflict) => "{@label} is unusable: {conflict}"
      :rules_out(group) => "{@label} is unusable: it rules out every option of {group}"
    }
  }
}

// Lists the labels that clash by themselves, and then those that rule out every option of a
// required group. Each required group is judged on its own.
pub fn Rules.unusable(self) -> List<Unusable> {
  claim every label: Text {
    result.any(found => found.label == label)
      == (@clashes_by_itself(label) or any id: GroupId { @rules_out(label, id) })
  }

  claim every found in result { @is_true(found) }
  claim result.all_distinct(found => found.label)

  backward = @implications.reversed()
  conflicts = @own_conflicts(backward)
  ruling_out = @groups_ruled_out(backward, conflicts)
  @in_declared_order(conflicts)
    + ruling_out.map((label, group) => Unusable { label, cause: :rules_out(group) })
}

// Finds the labels that imply one of their own rivals, or two labels that exclude each other.
fn Rules.own_conflicts(self, backward: Implications) -> Map<Text, Conflict> {
  proved require backward.is_reverse_of(@implications)
  claim @are_all_own_conflicts(result)

  // The search goes back from the labels of each group, so a label that reaches none costs nothing.
  // A hub may be in very many groups, so one search from it serves them all.
  var conflicts = Map<Text, Conflict>()
  by_hub = @groups.by_hub()
  for hub, ids in by_hub {
    invariant @are_own_conflicts(conflicts)
    invariant every other, searched in by_hub {
      _rest.has(other) or every id in searched { @has_all_of_group(conflicts, id) }
    }

    to_hub = backward.consequences(hub)
    for id in ids {
      @add_own_conflicts(edit conflicts, id, backward, hub, to_hub)
    }
  }

  prove every label: Text { conflicts.has(label) == @clashes_by_itself(label) }

  conflicts
}

fn Rules.in_declared_order(self, take conflicts: Map<Text, Conflict>) -> List<Unusable> {
  proved require @are_all_own_conflicts(conflicts)
  claim every label: Text {
    result.any(found => found.label == label) == (old conflicts).has(label)
  }

  claim every found in result { @is_true(found) }
  claim result.all_distinct(found => found.label)

  sources = @implications.sources()
  prove every label: Text {
    if @clashes_by_itself(label) { sources.has(label) }
  } by {
    implications.only_sources_lead_on(@implications, label)
  }

  var listed = List<Unusable>()
  for at, label in sources {
    invariant every other, conflict in conflicts { (old conflicts).get(other) == conflict }
    invariant every found in listed { @is_true(found) }
    invariant every other: Text {
      listed.any(found => found.label == other)
        == ((old conflicts).has(other) and not conflicts.has(other))
    }

    invariant every earlier in sources[..at] { not conflicts.has(earlier) }

    conflict = conflicts.swap_remove(label) else continue
    listed.push(Unusable { label, cause: :conflict(conflict) })
  }

  listed
}

// Gives a conflict to each label that leads to two of this group's, unless it has one already.
// `to_hub` has the labels that lead to the hub, which is one of the group's.
fn Rules.add_own_conflicts(
  self,
  edit conflicts: Map<Text, Conflict>,
  id: GroupId,
  backward: Implications,
  hub: Str,
  to_hub: Set<Text>,
) {
  proved require @groups.has(id, hub) and backward.is_reverse_of(@implications)
  proved require every label: Text { to_hub.has(label) == @implications.leads_to(label, hub) }
  proved require @are_own_conflicts(conflicts)
  claim @are_own_conflicts(conflicts) and @has_all_of_group(conflicts, id)
  claim every label, _ in old conflicts { conflicts.has(label) }

  group = @groups.all[id]
  members = group.labels.keys()
  var first_reached = Map<Text, Text>()
  for at, member in members {
    invariant @are_own_conflicts(conflicts)
    invariant every label, _ in old conflicts { conflicts.has(label) }
    invariant every label, reached in first_reached {
      @groups.has(id, reached) and @implications.leads_to(label, reached)
    }

    invariant every earlier in members[..at] {
      every label: Text {
        if earlier != hub and @implications.leads_to(label, earlier) {
          conflicts.has(label) or (not to_hub.has(label) and first_reached.get(label) == earlier)
        }
      }
    }

    if member == hub { continue }

    spec known = conflicts
    spec reached_before = first_reached
    to_member = backward.consequences(member)
    for label in to_member {
      invariant @are_own_conflicts(conflicts)
      invariant every other, _ in known { conflicts.has(other) }
      invariant every other, reached in reached_before { first_reached.get(other) == reached }
      invariant every other, reached in first_reached {
        @groups.has(id, reached) and @implications.leads_to(other, reached)
      }

      invariant every other in to_member {
        _rest.has(other)
          or conflicts.has(other)
          or (not to_hub.has(other) and first_reached.get(other) == member)
      }

      rival = if to_hub.has(label) { hub } else { first_reached.get_or_insert(label, member) }
      if rival != member and not conflicts.has(label) {
        conflicts[label] = @own_conflict(label, id, rival, member)
      }
    }
  }
}

// If the choice is one of the two rivals, it comes first.
fn Rules.own_conflict(self, choice: Str, id: GroupId, a: Str, b: Str) -> Conflict {
  proved require a != b and @groups.has(id, a) and @groups.has(id, b)
  proved require @implications.leads_to(choice, a) and @implications.leads_to(choice, b)
  claim @is_own_conflict(choice, result)

  (first, second) = if b == choice { (b, a) } else { (a, b) }
  Conflict {
    group: @groups.all[id].name,
    first: rival_due_to(choice, first),
    second: rival_due_to(choice, second),
  }
}

fn rival_due_to(choice: Str, label: Str) -> Rival {
  reason = if label == choice {
    Reason { is_chosen: true }
  } else {
    Reason { implied_by: [choice] }
  }

  Rival { label, reason }
}

spec fn Rules.is_true(self, found: Unusable) -> Bool {
  match found.cause {
    :conflict(conflict) => @is_conflict_among(conflict, choice => choice == found.label)
    :rules_out(name) => @rules_out_named(found.label, name)
  }
}

spec fn Rules.is_own_conflict(self, label: Str, conflict: Conflict) -> Bool {
  opaque
  @clashes_by_itself(label) and @is_conflict_among(conflict, choice => choice == label)
}

spec fn Rules.are_own_conflicts(self, conflicts: Map<Text, Conflict>) -> Bool {
  every label, conflict in conflicts { @is_own_conflict(label, conflict) }
}

spec fn Rules.are_all_own_conflicts(self, conflicts: Map<Text, Conflict>) -> Bool {
  @are_own_conflicts(conflicts)
    and every label: Text { conflicts.has(label) == @clashes_by_itself(label) }
}

// Whether each label that leads to two of this group's has a conflict.
spec fn Rules.has_all_of_group(self, conflicts: Map<Text, Conflict>, id: GroupId) -> Bool {
  every label: Text {
    if @clashes_by_itself_in(id, label) { conflicts.has(label) }
  }
}

spec fn Rules.clashes_by_itself_in(self, id: GroupId, label: Str) -> Bool {
  opaque
  any a: Text {
    any b: Text {
      a != b
        and @groups.has(id, a)
        and @groups.has(id, b)
        and @implications.leads_to(label, a)
        and @implications.leads_to(label, b)
    }
  }
}

// Whether the label, with all that it implies, includes two rivals.
spec fn Rules.clashes_by_itself(self, label: Str) -> Bool {
  any a: Text {
    any b: Text {
      @implications.leads_to(label, a)
        and @implications.leads_to(label, b)
        and @groups.are_rivals(a, b)
    }
  }
}
