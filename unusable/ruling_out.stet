// A step of `unusable`, which finds the labels that rule out every option of a required group.
// For each group it picks some suspects, which are the only labels that could, and then searches
// those.

part of labelsets

// Maps each label that rules out a required group to the name of one such group.
fn Rules.groups_ruled_out(
  self,
  backward: Implications,
  conflicts: Map<Text, Conflict>,
) -> Map<Text, Text> {
  proved require backward.is_reverse_of(@implications)
  proved require every label: Text { conflicts.has(label) == @clashes_by_itself(label) }
  claim every label: Text {
    result.has(label) == any id: GroupId { @rules_out(label, id) }
  }

  claim every label, name in result { @rules_out_named(label, name) }

  var found = Map<Text, Text>()
  for at, id in @groups.required {
    invariant every label: Text {
      found.has(label) == @rules_out_any(label, @groups.required[..at])
    }

    invariant every label, name in found { @rules_out_named(label, name) }

    proof listing_spreads(self, @groups.required[..at], conflicts, found)
    group = @groups.all[id]

    // An option that clashes by itself clashes with any label, so only the others count.
    options = group.labels.keys().filter(option => not conflicts.has(option))
    rivals = @rivals_of_an_option(id, options)
    var suspects = @unlisted_leading_to(rivals, backward, conflicts, found)
    prove every label: Text {
      if @rules_out(label, id) { found.has(label) or suspects.has(label) }
    }

    if suspects.is_empty() { continue }

    prove options.size > 0

    // A label that implies an option can stand with it.
    implying = backward.all_consequences(options)
    suspects.retain(label => not implying.has(label))
    prove every label: Text {
      every option in options {
        if @rules_out(label, id) { not @implications.leads_to(label, option) }
      }
    } by {
      ruling_out_implies_no_option(self, label, id, option)
    }

    ruling_out = @opposing_all(suspects, options, backward)
    prove every label: Text {
      ruling_out.has(label) == (not found.has(label) and @rules_out(label, id))
    } by {
      ruling_out_is_opposing_all(self, label, id, options)
    }

    spec before = found
    for label in ruling_out {
      invariant every other: Text {
        found.has(other) == (before.has(other) or (ruling_out.has(other) and not _rest.has(other)))
      }

      invariant every other, name in found { @rules_out_named(other, name) }

      found[label] = group.name
    }
  }

  found
}

// Returns one option's rivals. A label can only rule out the group if it leads to one of them.
fn Rules.rivals_of_an_option(self, id: GroupId, options: [Text]) -> List<Text> {
  proved require @are_sound_options(id, options)
  claim options.size > 0 or result.is_empty()
  claim every label: Text {
    if @rules_out(label, id) { @leads_to_any(label, result) }
  }

  // Any option would do, but this one is likely to have the fewest rivals.
  option = options.min_by(label => @groups.of(label).size) else return []

  // The other options don't count, since a label that leads to one of those can stand with it.
  held = @implications.consequences(option).keys()
  prove every label: Text { held.has(label) == @implications.leads_to(option, label) }
  rivals = @groups.rivals_outside(id, held)
  prove every label: Text {
    if @rules_out(label, id) { @leads_to_any(label, rivals) }
  } by {
    rival_is_outside(self, label, id, option, rivals)
  }

  rivals
}

// Returns the labels that lead to any of these rivals, and are in neither map.
fn Rules.unlisted_leading_to(
  self,
  rivals: [Text],
  backward: Implications,
  conflicts: Map<Text, Conflict>,
  found: Map<Text, Text>,
) -> Set<Text> {
  proved require backward.is_reverse_of(@implications) and @has_all_leading_to(conflicts, found)
  claim every label: Text {
    result.has(label)
      == (@leads_to_any(label, rivals) and not conflicts.has(label) and not found.has(label))
  }

  // Whatever leads to a listed label is listed too, so there's no need to search from one.
  starts = rivals.filter(label => not conflicts.has(label) and not found.has(label))
  backward.all_consequences(starts)
    .filter(label => not conflicts.has(label) and not found.has(label))
}

// Whether the two labels, with all that they imply, include two rivals.
spec fn Rules.clash(self, one: Str, other: Str) -> Bool {
  @has_rivals(label => @implications.leads_to(one, label) or @implications.leads_to(other, label))
}

// Whether a label clashes with every option of a required group, though it doesn't clash by itself,
// and nor do all of the options.
spec fn Rules.rules_out(self, label: Str, id: GroupId) -> Bool {
  opaque
  id < @groups.all.size
    and @groups.all[id].is_required
    and not @clashes_by_itself(label)
    and (any option in @groups.all[id].labels { not @clashes_by_itself(option) })
    and every option in @groups.all[id].labels { @clash(label, option) }
}

spec fn Rules.rules_out_named(self, label: Str, name: Str) -> Bool {
  any id: GroupId {
    id < @groups.all.size and @groups.all[id].name == name and @rules_out(label, id)
  }
}
