// Finds any label's rivals among a few given labels, without reading the rest of its groups.

import ./groups { GroupId, Groups }

// Both indexes have just the groups that one of the given labels is in.
pub type Rivalries { given_by_group: Map<GroupId, List<Text>>, by_label: Map<Text, List<GroupId>> }

pub fn Rivalries.new(groups: Groups, given: Set<Text>) -> Rivalries {
  var given_by_group = Map<GroupId, List<Text>>()
  for label in given {
    for id in groups.of(label) { given_by_group.get_or_insert(id, []).push(label) }
  }

  var by_label = Map<Text, List<GroupId>>()
  for id, _ in given_by_group {
    for label in groups.all[id].labels { by_label.get_or_insert(label, []).push(id) }
  }

  Rivalries { given_by_group, by_label }
}

pub fn Rivalries.has(self, label: Str) -> Bool { @by_label.has(label) }

pub fn Rivalries.rivals_of(self, labels: [Text]) -> List<Text> {
  var rivals = List<Text>()
  for label in labels {
    for id in @by_label[label] {
      rivals.append(@given_by_group[id].filter(other => other != label))
    }
  }

  rivals
}
