// Works out which labels some choices bring with them, and why each is there.

import ./implications { Implications }

// Why a label is in a set. It may be implied as well as being a choice or a default.
pub data Reason {
  is_chosen: Bool = false,
  // The other chosen labels that imply it, directly or not, in the order that they were chosen.
  implied_by: List<Text> = [],
  // The group that took it as its default.
  default_for: Text? = none,
  // The other defaults in use that imply it, directly or not, in the order that they were taken.
  implied_by_defaults: List<Text> = [],
}

Reason is Shown {
  fn text(self) -> Text {
    var shown = ""
    if @is_chosen { add_part(edit shown, "chosen", []) }
    if @default_for is some(group) { add_part(edit shown, "default for", [group]) }
    if not @implied_by.is_empty() { add_part(edit shown, "implied by", @implied_by) }
    if not @implied_by_defaults.is_empty() {
      add_part(edit shown, "implied by default", @implied_by_defaults)
    }

    shown
  }
}

fn add_part(edit shown: Text, words: Str, names: [Text]) {
  if not shown.is_empty() { shown.add(", and ") }
  shown.add(words)
  for at, name in names {
    shown.add(if at == 0 { " " } else { ", " })
    shown.add(name)
  }
}

// Some labels, each with its reason. They haven't been checked against any group.
pub type Reasons = Map<Text, Reason>

// Returns the chosen labels, followed by those that they imply.
pub fn explain(implications: Implications, chosen: Set<Text>) -> Reasons {
  claim explains(result, implications)
  claim every label: Text { is_chosen(result, label) == chosen.has(label) }
  claim every label: Text {
    result.has(label) == any source in chosen { implications.leads_to(source, label) }
  }

  claim has_all_implied(result, implications)
  claim every label, _ in result { chosen.has(label) or implications.is_implied(label) }

  var reasons = Reasons()
  reasons.reserve(chosen.size)
  for label in chosen {
    invariant every _, reason in reasons { reason.is_chosen and reason.implied_by.size == 0 }

    reasons[label] = Reason { is_chosen: true }
  }

  for source in chosen {
    invariant every label: Text { is_chosen(reasons, label) == chosen.has(label) }
    invariant every label: Text {
      every other: Text {
        is_implied_by(reasons, label, other)
          == (chosen.has(other)
            and not _rest.has(other)
            and other != label
            and implications.leads_to(other, label))
      }
    }

    if implications.is_source(source) {
      add_support(edit reasons, source, implications.consequences(source).into_list())
    }
  }

  prove every label, reason in reasons {
    if reason.is_chosen {
      is_chosen(reasons, label) and implications.leads_to(label, label)
    } else {
      is_implied_by(reasons, label, reason.implied_by[0])
    }
  }

  reasons
}

fn add_support(edit reasons: Reasons, source: Str, take consequences: List<Text>) {
  claim every label, _ in reasons { (old reasons).has(label) or (old consequences).has(label) }
  claim if all_have_reasons(old reasons) { all_have_reasons(reasons) }
  claim every label: Text { is_chosen(reasons, label) == is_chosen(old reasons, label) }
  claim every label: Text {
    every other: Text {
      is_implied_by(reasons, label, other)
        == (is_implied_by(old reasons, label, other)
          or (other == source and other != label and (old consequences).has(label)))
    }
  }

  if consequences.size > reasons.size { reasons.reserve(consequences.size - reasons.size) }
  for at, label in take consequences {
    invariant every held: Text {
      every other: Text {
        is_implied_by(reasons, held, other)
          == (is_implied_by(old reasons, held, other)
            or (other == source and other != held and (old consequences)[..at].has(held)))
      }
    }

    if label == source { continue }
    if edit reasons.get(label) is some(reason) {
      reason.implied_by.push(source)
    } else {
      reasons.put(label, Reason { implied_by: [source] })
    }
  }
}

// Adds the default that a group takes, along with all that it implies.
pub fn add_default(edit reasons: Reasons, group: Str, source: Str, consequences: Set<Text>) {
  reasons[source] = Reason { default_for: group }
  for label in consequences {
    if label != source {
      reasons.get_or_insert(label, Reason {}).implied_by_defaults.push(source)
    }
  }
}

// Returns the groups whose default in use is this label or implies it, in the order that they were
// filled. The label's own group is first, since a group never takes a label that's already there.
pub fn groups_bringing(reasons: Reasons, label: Str) -> List<Text> {
  sources: List<Text> = [label] + reasons[label].implied_by_defaults
  sources.filter_map(source => reasons[source].default_for)
}

// Whether we have each of their labels, as the default of the same group, and implied by each of
// the same choices and defaults.
pub fn has_supports_of(ours: Reasons, theirs: Reasons) -> Bool {
  claim result == every label, reason in theirs {
    ours.get(label) is some(own)
      and own.default_for == reason.default_for
      and (every source in reason.implied_by { own.implied_by.has(source) })
      and every source in reason.implied_by_defaults { own.implied_by_defaults.has(source) }
  }

  theirs.all((label, reason) => {
    ours.get(label) is some(own)
      and own.default_for == reason.default_for
      and has_all(own.implied_by, reason.implied_by)
      and has_all(own.implied_by_defaults, reason.implied_by_defaults)
  })
}

fn has_all(ours: [Text], theirs: [Text]) -> Bool {
  if ours == theirs { return true }

  sources = Set.of(ours)
  theirs.all(source => sources.has(source))
}

spec fn all_have_reasons(reasons: Reasons) -> Bool {
  every _, reason in reasons { reason.is_chosen or reason.implied_by.size > 0 }
}

pub spec fn is_chosen(reasons: Reasons, label: Str) -> Bool {
  reasons.get(label) is some(reason) and reason.is_chosen
}

pub spec fn is_implied_by(reasons: Reasons, label: Str, source: Str) -> Bool {
  reasons.get(label) is some(reason) and reason.implied_by.has(source)
}

// Every label has a reason, and the reasons name all the choices that lead to it, and no others.
pub spec fn explains(reasons: Reasons, implications: Implications) -> Bool {
  all_have_reasons(reasons) and every label: Text {
    every source: Text {
      is_implied_by(reasons, label, source)
        == (is_chosen(reasons, source) and source != label and implications.leads_to(source, label))
    }
  }
}

pub spec fn has_all_implied(reasons: Reasons, implications: Implications) -> Bool {
  every from, _ in reasons {
    every to: Text {
      if implications.has(from, to) { reasons.has(to) }
    }
  }
}
