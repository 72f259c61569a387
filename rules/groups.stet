// Groups of labels that exclude each other. A label may be in several.

import ./reasons { Reason, Reasons }
import ./refusal { Conflict, Refusal, Rival }
import ./rule { Policy }

pub data Group { name: Text, labels: Set<Text>, is_required: Bool, policy: Policy }

// A group's position in `Groups.all`.
pub type GroupId = Size

// The one label that each group has in some set, for the groups that have any.
pub type Holders = Map<GroupId, Text>

// The two indexes let a check skip the groups that have nothing to do with its set.
pub type Groups {
  pub readonly all: List<Group>,
  by_label: Map<Text, List<GroupId>>,
  pub readonly required: List<GroupId>,
}
  claim every label: Text {
    every id: GroupId {
      is_listed(@by_label, label, id) == (id < @all.size and @all[id].labels.has(label))
    }
  }
  claim every id: GroupId {
    @required.has(id) == (id < @all.size and @all[id].is_required)
  }

pub fn Groups.new() -> Groups {
  claim result.all.is_empty()

  Groups { all: [], by_label: Map(), required: [] }
}

pub fn Groups.add(edit self, take group: Group) {
  claim identical(@all, old @all + [old group])

  id = @all.size
  for label in group.labels {
    invariant every other: Text {
      every listed: GroupId {
        is_listed(@by_label, other, listed)
          == (is_listed(old @by_label, other, listed)
            or (listed == id and group.labels.has(other) and not _rest.has(other)))
      }
    }

    @by_label.get_or_insert(label, []).push(id)
  }

  if group.is_required { @required.push(id) }
  @all.push(group)
}

// Returns the groups that a label is in.
pub fn Groups.of(self, label: Str) -> [GroupId] {
  claim every id: GroupId { result.has(id) == @has(id, label) }

  if @by_label.get(label) is some(ids) { ids } else { [] }
}

// Leaves out the other groups, since an `excludes` may share a required group's name.
pub fn Groups.required_by_name(self) -> Map<Text, GroupId> {
  claim every name, id in result { @is_required_as(id, name) }
  claim every id: GroupId {
    every name: Text {
      if @is_required_as(id, name) { result.has(name) }
    }
  }

  Map.of(@required, id => (@all[id].name, id))
}

// Returns the rivals that these labels have in every group but one.
pub fn Groups.rivals_outside(self, skipped: GroupId, labels: [Text]) -> List<Text> {
  claim every rival: Text {
    result.has(rival) == any label in labels { @are_rivals_outside(skipped, label, rival) }
  }

  var rivals = List<Text>()
  for at, label in labels {
    invariant every rival: Text {
      rivals.has(rival)
        == any earlier in labels[..at] { @are_rivals_outside(skipped, earlier, rival) }
    }

    spec before = rivals
    ids = @of(label)
    for done, id in ids {
      invariant every rival: Text {
        rivals.has(rival)
          == (before.has(rival)
            or (rival != label
              and any earlier in ids[..done] { earlier != skipped and @has(earlier, rival) }))
      }

      if id != skipped {
        rivals.append(@all[id].labels.keys().filter(other => other != label))
      }
    }
  }

  rivals
}

// Lists each group that has any labels under its hub, which is the one that's in the most groups.
pub fn Groups.by_hub(self) -> Map<Text, List<GroupId>> {
  claim every hub, ids in result {
    every id in ids { @has(id, hub) }
  }

  claim every id: GroupId {
    every label: Text {
      if @has(id, label) {
        any _, ids in result { ids.has(id) }
      }
    }
  }

  var by_hub = Map<Text, List<GroupId>>()
  for id, group in @all {
    labels = group.labels.keys()
    hub = labels.max_by(label => @of(label).size) else continue
    by_hub.get_or_insert(hub, []).push(id)
  }

  by_hub
}

// Returns the one label that each group has among these, for the groups that have any.
pub fn Groups.holders(self, labels: Reasons) -> Holders fails Conflict {
  claim succeeds == @has_no_rivals(labels)
  claim if fails conflict { @is_conflict_in(labels, conflict) }
  claim if succeeds { @are_held_by(result, labels) }

  var holders = Map<GroupId, Text>()
  for label, reason in labels {
    invariant every id: GroupId {
      every other: Text {
        (holders.get(id) == other)
          == (labels.has(other) and not _rest.has(other) and @has(id, other))
      }
    }

    spec before = holders
    ids = @of(label)
    for at, id in ids {
      invariant every held: GroupId {
        every other: Text {
          (holders.get(held) == other)
            == (before.get(held) == other or (other == label and ids[..at].has(held)))
        }
      }

      if holders.get(id) is some(holder) and holder != label {
        first = Rival { label: holder, reason: labels[holder] }
        fail Conflict { group: @all[id].name, first, second: Rival { label, reason } }
      }

      holders[id] = label
    }
  }

  holders
}

// Makes each of these labels the holder of all its groups.
pub fn Groups.add_holders(self, edit holders: Holders, labels: Set<Text>) {
  claim every id, holder in holders {
    (old holders).get(id) == holder or (labels.has(holder) and @has(id, holder))
  }

  claim every id, _ in old holders { holders.has(id) }
  claim every label in labels {
    every id: GroupId {
      if @has(id, label) { holders.has(id) }
    }
  }

  for label in labels {
    for id in @of(label) { holders[id] = label }
  }
}

// Refuses a set if a required group has no holder.
pub fn Groups.check_required(self, holders: Holders) fails Refusal {
  claim succeeds == every id, group in @all {
    if group.is_required { holders.has(id) }
  }

  claim succeeds or fails :missing(_, _)
  claim if fails :missing(name, options) {
    @require_one_of(name, options) and any id: GroupId {
      not holders.has(id) and every label in options { @has(id, label) }
    }
  }

  for id in @required {
    if not holders.has(id) { fail :missing(@all[id].name, @all[id].labels.keys()) }
  }
}

pub spec fn is_listed(by_label: Map<Text, List<GroupId>>, label: Str, id: GroupId) -> Bool {
  by_label.get(label) is some(ids) and ids.has(id)
}

pub spec fn Groups.has(self, id: Int, label: Str) -> Bool {
  0 <= id < @all.size and @all[id].labels.has(label)
}

pub spec fn Groups.is_required_as(self, id: GroupId, name: Str) -> Bool {
  id < @all.size and @all[id].is_required and @all[id].name == name
}

pub spec fn Groups.are_rivals(self, a: Str, b: Str) -> Bool {
  a != b and any id in 0..@all.size { @has(id, a) and @has(id, b) }
}

pub spec fn Groups.are_all_rivals(self, labels: Set<Text>) -> Bool {
  any id: GroupId {
    every label in labels { @has(id, label) }
  }
}

pub spec fn Groups.are_rivals_outside(self, skipped: GroupId, a: Str, b: Str) -> Bool {
  a != b and any id in 0..@all.size { id != skipped and @has(id, a) and @has(id, b) }
}

// Whether the conflict's two sides are different labels of a group that has the name it gives.
pub spec fn Groups.forbid(self, conflict: Conflict) -> Bool {
  conflict.first.label != conflict.second.label and any id, group in @all {
    group.name == conflict.group
      and @has(id, conflict.first.label)
      and @has(id, conflict.second.label)
  }
}

pub spec fn Groups.is_conflict_in(self, labels: Reasons, conflict: Conflict) -> Bool {
  @forbid(conflict) and conflict.first.is_in(labels) and conflict.second.is_in(labels)
}

// Whether a required group has this name, and just these labels.
pub spec fn Groups.require_one_of(self, name: Str, options: [Text]) -> Bool {
  any id, group in @all {
    group.name == name
      and group.is_required
      and every label: Text { options.has(label) == @has(id, label) }
  }
}

pub spec fn Groups.are_held_by(self, holders: Holders, labels: Reasons) -> Bool {
  every id: GroupId {
    every label: Text {
      (holders.get(id) == label) == (labels.has(label) and @has(id, label))
    }
  }
}

pub spec fn Groups.has_no_rivals(self, labels: Reasons) -> Bool {
  every a, _ in labels {
    every b, _ in labels { not @are_rivals(a, b) }
  }
}

pub spec fn Groups.has_all_required(self, labels: Reasons) -> Bool {
  every id, group in @all {
    if group.is_required {
      any label, _ in labels { @has(id, label) }
    }
  }
}
