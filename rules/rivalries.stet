// Finds the rivals that some held labels have among some given ones, without reading the rest of
// their groups.

import ./groups { GroupId, Groups, is_listed }

// Both indexes have just the groups that one of the given labels is in.
pub type Rivalries {
  pub readonly given_by_group: Map<GroupId, List<Text>>,
  pub readonly by_label: Map<Text, List<GroupId>>,
}
  claim every label: Text {
    every id: GroupId {
      if is_listed(@by_label, label, id) { @given_by_group.has(id) }
    }
  }

pub fn Rivalries.new(groups: Groups, held: Set<Text>, given: Set<Text>) -> Rivalries {
  claim result.is_index_of(groups, held, given)
  claim every id, _ in result.given_by_group { id < groups.all.size }

  given_by_group = index_by_group(groups, given)
  Rivalries { by_label: index_by_label(groups, held, given_by_group.keys()), given_by_group }
}

// Returns those of these labels that are in a group with a given label. The rest have no rivals
// here.
pub fn Rivalries.contested(self, labels: Set<Text>) -> List<Text> {
  claim every label in result { labels.has(label) }
  claim every label in labels {
    every rival: Text {
      if @lists(label, rival) { result.has(label) }
    }
  }

  labels.keys().filter(label => @by_label.has(label))
}

// Returns the given labels that are rivals of any of these.
pub fn Rivalries.rivals_of(self, labels: [Text]) -> List<Text> {
  claim every rival: Text {
    result.has(rival) == any label in labels { @lists(label, rival) }
  }

  var rivals = List<Text>()
  for label in labels { rivals.append(@rivals_of_one(label)) }

  rivals
}

fn Rivalries.rivals_of_one(self, label: Str) -> List<Text> {
  claim every rival: Text { result.has(rival) == @lists(label, rival) }

  ids = @by_label.get(label) else return []
  ids.flat_map(id => @given_by_group[id]).filter(other => other != label)
}

fn index_by_group(groups: Groups, labels: Set<Text>) -> Map<GroupId, List<Text>> {
  claim every id, _ in result { id < groups.all.size }
  claim every id: GroupId {
    every label: Text {
      is_member(result, id, label) == (labels.has(label) and groups.has(id, label))
    }
  }

  var by_group = Map<GroupId, List<Text>>()
  for label in labels {
    invariant every id, _ in by_group { id < groups.all.size }
    invariant every id: GroupId {
      every other: Text {
        is_member(by_group, id, other)
          == (labels.has(other) and not _rest.has(other) and groups.has(id, other))
      }
    }

    spec before = by_group
    ids = groups.of(label)
    for at, id in ids {
      invariant every listed, _ in by_group { listed < groups.all.size }
      invariant every listed: GroupId {
        every other: Text {
          is_member(by_group, listed, other)
            == (is_member(before, listed, other) or (other == label and ids[..at].has(listed)))
        }
      }

      by_group.get_or_insert(id, []).push(label)
    }
  }

  by_group
}

fn index_by_label(groups: Groups, held: Set<Text>, ids: [GroupId]) -> Map<Text, List<GroupId>> {
  proved require every id in ids { id < groups.all.size }
  claim every label: Text {
    every id: GroupId {
      is_listed(result, label, id) == (held.has(label) and ids.has(id) and groups.has(id, label))
    }
  }

  var by_label = Map<Text, List<GroupId>>()
  for at, id in ids {
    invariant every label: Text {
      every listed: GroupId {
        is_listed(by_label, label, listed)
          == (held.has(label) and ids[..at].has(listed) and groups.has(listed, label))
      }
    }

    spec before = by_label
    members = groups.all[id].labels.intersection(held)
    for label in members {
      invariant every other: Text {
        every listed: GroupId {
          is_listed(by_label, other, listed)
            == (is_listed(before, other, listed)
              or (listed == id and members.has(other) and not _rest.has(other)))
        }
      }

      by_label.get_or_insert(label, []).push(id)
    }
  }

  by_label
}

spec fn is_member(by_group: Map<GroupId, List<Text>>, id: GroupId, label: Str) -> Bool {
  by_group.get(id) is some(labels) and labels.has(label)
}

pub spec fn Rivalries.lists(self, label: Str, rival: Str) -> Bool {
  opaque
  rival != label and any id: GroupId {
    is_listed(@by_label, label, id) and is_member(@given_by_group, id, rival)
  }
}

pub spec fn Rivalries.is_index_of(self, groups: Groups, held: Set<Text>, given: Set<Text>) -> Bool {
  every label: Text {
    every rival: Text {
      @lists(label, rival)
        == (held.has(label) and given.has(rival) and groups.are_rivals(label, rival))
    }
  }
}
