// Works out which labels some choices bring with them, and why each is there.

import ./implications { Implications }

// Why a label is in a set. It may be implied as well as being a choice or a default.
pub data Reason {
  is_chosen: Bool = false,
  // The other chosen labels that imply it, directly or not, in the order that they were chosen.
  implied_by: List<Text> = [],
  // The group that took it as its default.
  default_for: Text? = none,
  // The other defaults in use that imply it, directly or not, in the order that they were taken.
  implied_by_defaults: List<Text> = [],
}

Reason is Shown {
  fn text(self) -> Text {
    var shown = ""
    if @is_chosen { add_part(edit shown, "chosen", []) }
    if @default_for is some(group) { add_part(edit shown, "default for", [group]) }
    if not @implied_by.is_empty() { add_part(edit shown, "implied by", @implied_by) }
    if not @implied_by_defaults.is_empty() {
      add_part(edit shown, "implied by default", @implied_by_defaults)
    }

    shown
  }
}

fn add_part(edit shown: Text, words: Str, names: [Text]) {
  if not shown.is_empty() { shown.add(", and ") }
  shown.add(words)
  for at, name in names {
    shown.add(if at == 0 { " " } else { ", " })
    shown.add(name)
  }
}

// Some labels, each with its reason. They haven't been checked against any group.
pub type Reasons = Map<Text, Reason>

// Returns the chosen labels, followed by those that they imply.
pub fn explain(implications: Implications, chosen: Set<Text>) -> Reasons {
  claim explains(result, implications)
  claim every label: Text { is_chosen(result, label) == chosen.has(label) }
  claim every label: Text {
    result.has(label) == any source in chosen { implications.leads_to(source, label) }
  }

  claim has_all_implied(result, implications)
  claim every label, _ in result { chosen.has(label) or implications.is_implied(label) }

  var reasons = Reasons()
  reasons.reserve(chosen.size)
  for label in chosen {
    invariant every _, reason in reasons { reason == Reason { is_chosen: true } }

    reasons[label] = Reason { is_chosen: true }
  }

  for source in chosen {
    invariant every label: Text { is_chosen(reasons, label) == chosen.has(label) }
    invariant every label: Text {
      every other: Text {
        is_implied_by(reasons, label, other)
          == (chosen.has(other)
            and not _rest.has(other)
            and other != label
            and implications.leads_to(other, label))
      }
    }

    if implications.is_source(source) {
      add_support(edit reasons, source, implications.consequences(source).into_list())
    }
  }

  prove every label, reason in reasons {
    if reason.is_chosen {
      is_chosen(reasons, label) and implications.leads_to(label, label)
    } else {
      is_implied_by(reasons, label, reason.implied_by[0])
    }
  }

  reasons
}

fn add_support(edit reasons: Reasons, source: Str, take consequences: List<Text>) {
  claim every label, _ in reasons { (old reasons).has(label) or (old consequences).has(label) }
  claim if all_have_reasons(old reasons) { all_have_reasons(reasons) }
  claim every label: Text { is_chosen(reasons, label) == is_chosen(old reasons, label) }
  claim every label: Text {
    every other: Text {
      is_implied_by(reasons, label, other)
        == (is_implied_by(old reasons, label, other)
          or (other == source and other != label and (old consequences).has(label)))
    }
  }

  if consequences.size > reasons.size { reasons.reserve(consequences.size - reasons.size) }
  for at, label in take consequences {
    invariant if all_have_reasons(old reasons) { all_have_reasons(reasons) }
    invariant every held: Text {
      every other: Text {
        is_implied_by(reasons, held, other)
          == (is_implied_by(old reasons, held, other)
            or (other == source and other != held and (old consequences)[..at].has(held)))
      }
    }

    if label == source { continue }
    if edit reasons.get(label) is some(reason) {
      reason.implied_by.push(source)
    } else {
      reasons.put(label, Reason { implied_by: [source] })
    }
  }
}

// Adds the default that a group takes, along with all that it implies.
pub fn add_default(edit reasons: Reasons, group: Str, source: Str, consequences: Set<Text>) {
  proved require consequences.has(source) and not reasons.has(source)
  claim agree_on_choices(reasons, old reasons)
  claim every label: Text {
    reasons.has(label) == ((old reasons).has(label) or consequences.has(label))
  }

  claim every label: Text {
    every name: Text {
      is_default_for(reasons, label, name)
        == (is_default_for(old reasons, label, name) or (label == source and name == group))
    }
  }

  claim every label: Text {
    every other: Text {
      is_implied_by_default(reasons, label, other)
        == (is_implied_by_default(old reasons, label, other)
          or (other == source and other != label and consequences.has(label)))
    }
  }

  reasons[source] = Reason { default_for: group }
  spec before = reasons
  for label in consequences {
    invariant agree_on_choices(reasons, old reasons)
    invariant every held: Text {
      reasons.has(held) == (before.has(held) or (consequences.has(held) and not _rest.has(held)))
    }

    invariant every held: Text {
      every name: Text {
        is_default_for(reasons, held, name) == is_default_for(before, held, name)
      }
    }

    invariant every held: Text {
      every other: Text {
        is_implied_by_default(reasons, held, other)
          == (is_implied_by_default(old reasons, held, other)
            or (other == source
              and other != held
              and consequences.has(held)
              and not _rest.has(held)))
      }
    }

    if label != source {
      reasons.get_or_insert(label, Reason {}).implied_by_defaults.push(source)
    }
  }
}

// Returns the groups whose default in use is this label or implies it, in the order that they were
// filled. The label's own group is first, since a group never takes a label that's already there.
pub fn groups_bringing(reasons: Reasons, label: Str) -> List<Text> {
  proved require reasons.has(label)
  proved require every source: Text {
    if is_implied_by_default(reasons, label, source) { reasons.has(source) }
  }

  claim every group: Text { result.has(group) == comes_with(reasons, label, group) }

  sources: List<Text> = [label] + reasons[label].implied_by_defaults
  sources.filter_map(source => reasons[source].default_for)
}

// Whether we have each of their labels, as the default of the same group, and implied by each of
// the same choices and defaults.
pub fn has_supports_of(ours: Reasons, theirs: Reasons) -> Bool {
  claim result == every label, reason in theirs {
    ours.get(label) is some(own)
      and own.default_for == reason.default_for
      and (every source in reason.implied_by { own.implied_by.has(source) })
      and every source in reason.implied_by_defaults { own.implied_by_defaults.has(source) }
  }

  theirs.all((label, reason) => {
    ours.get(label) is some(own)
      and own.default_for == reason.default_for
      and has_all(own.implied_by, reason.implied_by)
      and has_all(own.implied_by_defaults, reason.implied_by_defaults)
  })
}

fn has_all(ours: [Text], theirs: [Text]) -> Bool {
  claim result == every source in theirs { ours.has(source) }

  if ours == theirs { return true }

  sources = Set.of(ours)
  theirs.all(source => sources.has(source))
}

spec fn all_have_reasons(reasons: Reasons) -> Bool {
  every _, reason in reasons { reason.is_from_choices() }
}

// Whether this reason names a choice, and no default.
pub spec fn Reason.is_from_choices(self) -> Bool {
  (@is_chosen or @implied_by.size > 0) and @default_for is none and @implied_by_defaults.size == 0
}

pub spec fn is_chosen(reasons: Reasons, label: Str) -> Bool {
  reasons.get(label) is some(reason) and reason.is_chosen
}

pub spec fn is_implied_by(reasons: Reasons, label: Str, source: Str) -> Bool {
  reasons.get(label) is some(reason) and reason.implied_by.has(source)
}

pub spec fn is_default_for(reasons: Reasons, label: Str, group: Str) -> Bool {
  reasons.get(label) is some(reason) and reason.default_for is some(name) and name == group
}

pub spec fn is_implied_by_default(reasons: Reasons, label: Str, source: Str) -> Bool {
  reasons.get(label) is some(reason) and reason.implied_by_defaults.has(source)
}

// Whether the group's default is said to be this label, or to imply it.
pub spec fn comes_with(reasons: Reasons, label: Str, group: Str) -> Bool {
  any source: Text {
    is_default_for(reasons, source, group)
      and (source == label or is_implied_by_default(reasons, label, source))
  }
}

// Whether both have the same choices, and say that each implies the same labels.
pub spec fn agree_on_choices(ours: Reasons, theirs: Reasons) -> Bool {
  every label: Text {
    is_chosen(ours, label) == is_chosen(theirs, label) and every source: Text {
      is_implied_by(ours, label, source) == is_implied_by(theirs, label, source)
    }
  }
}

// Whether both have the same defaults for the same groups, and say that each implies the same
// labels.
pub spec fn agree_on_defaults(ours: Reasons, theirs: Reasons) -> Bool {
  every label: Text {
    (every group: Text {
      is_default_for(ours, label, group) == is_default_for(theirs, label, group)
    })
      and every source: Text {
        is_implied_by_default(ours, label, source) == is_implied_by_default(theirs, label, source)
      }
  }
}

// Every label has a reason, which names all the choices that lead to it, and nothing else.
pub spec fn explains(reasons: Reasons, implications: Implications) -> Bool {
  all_have_reasons(reasons) and names_supports(reasons, implications)
}

// Whether each label is said to be implied by exactly the other choices that lead to it.
pub spec fn names_supports(reasons: Reasons, implications: Implications) -> Bool {
  every label: Text {
    every source: Text {
      is_implied_by(reasons, label, source)
        == (is_chosen(reasons, source) and source != label and implications.leads_to(source, label))
    }
  }
}

pub spec fn has_all_implied(reasons: Reasons, implications: Implications) -> Bool {
  every from, _ in reasons {
    every to: Text {
      if implications.has(from, to) { reasons.has(to) }
    }
  }
}

pub proof fn agreement_is_by_label(ours: Reasons, theirs: Reasons) {
  claim every label, own in ours {
    if agree_on_defaults(ours, theirs) and theirs.get(label) is some(reason) {
      own.default_for == reason.default_for
    }
  } by {
    prove if own.default_for is some(group) { is_default_for(ours, label, group) }
    prove if theirs[label].default_for is some(group) { is_default_for(theirs, label, group) }
  }
}
