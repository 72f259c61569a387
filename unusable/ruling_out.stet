// A step of `unusable`, which finds the labels that rule out every option of a required group.

part of labelsets

// Maps each label that rules out a required group to the name of one such group.
fn Rules.groups_ruled_out(
  self,
  backward: Implications,
  conflicts: Map<Text, Conflict>,
) -> Map<Text, Text> {
  proved require backward.is_reverse_of(@implications)
  proved require every label: Text { conflicts.has(label) == @clashes_by_itself(label) }
  claim every label: Text {
    result.has(label) == any id: GroupId { @rules_out(label, id) }
  }

  claim every label, name in result { @rules_out_named(label, name) }

  var found = Map<Text, Text>()
  for at, id in @groups.required {
    invariant every label: Text {
      found.has(label) == @rules_out_any(label, @groups.required[..at])
    }

    invariant every label, name in found { @rules_out_named(label, name) }

    proof listing_spreads(self, @groups.required[..at], conflicts, found)
    group = @groups.all[id]

    // An option that clashes by itself clashes with any label, so only the others count.
    options = group.labels.keys().filter(option => not conflicts.has(option))
    rivals = @rivals_of_an_option(id, options)
    suspects = @unlisted_leading_to(rivals, backward, conflicts, found)
    prove every label: Text {
      if @rules_out(label, id) { found.has(label) or suspects.has(label) }
    }

    if suspects.is_empty() { continue }

    prove options.size > 0
    implied = @implications.all_consequences(options)
    ruling_out =
      @opposing_all(@unrelated(suspects, options, implied, backward), options, implied, backward)
    prove every label: Text {
      ruling_out.has(label) == (not found.has(label) and @rules_out(label, id))
    } by {
      ruling_out_is_opposing_all(self, label, id, options)
      ruling_out_is_unrelated(self, label, id, options)
    }

    spec before = found
    for label in ruling_out {
      invariant every other: Text {
        found.has(other) == (before.has(other) or (ruling_out.has(other) and not _rest.has(other)))
      }

      invariant every other, name in found { @rules_out_named(other, name) }

      found[label] = group.name
    }
  }

  found
}

// Returns one option's rivals. A label can only rule out the group if it leads to one of them.
fn Rules.rivals_of_an_option(self, id: GroupId, options: [Text]) -> List<Text> {
  proved require @are_sound_options(id, options)
  claim options.size > 0 or result.is_empty()
  claim every label: Text {
    if @rules_out(label, id) { @leads_to_any(label, result) }
  }

  // Any option would do, but this one is likely to have the fewest rivals.
  option = options.min_by(label => @groups.of(label).size) else return []

  // The other options don't count, since a label that leads to one of those can stand with it.
  held = @implications.consequences(option).keys()
  prove every label: Text { held.has(label) == @implications.leads_to(option, label) }
  rivals = @groups.rivals_outside(id, held)
  prove every label: Text {
    if @rules_out(label, id) { @leads_to_any(label, rivals) }
  } by {
    rival_is_outside(self, label, id, option, rivals)
  }

  rivals
}

// Returns the labels that lead to any of these rivals, and are in neither map.
fn Rules.unlisted_leading_to(
  self,
  rivals: [Text],
  backward: Implications,
  conflicts: Map<Text, Conflict>,
  found: Map<Text, Text>,
) -> Set<Text> {
  proved require backward.is_reverse_of(@implications) and @has_all_leading_to(conflicts, found)
  claim every label: Text {
    result.has(label)
      == (@leads_to_any(label, rivals) and not conflicts.has(label) and not found.has(label))
  }

  // Whatever leads to a listed label is listed too, so there's no need to search from one.
  starts = rivals.filter(label => not conflicts.has(label) and not found.has(label))
  backward.all_consequences(starts)
    .filter(label => not conflicts.has(label) and not found.has(label))
}

// Drops the suspects that imply an option, or that an option implies, since they can stand with it.
fn Rules.unrelated(
  self,
  suspects: Set<Text>,
  options: [Text],
  implied: Set<Text>,
  backward: Implications,
) -> Set<Text> {
  proved require backward.is_reverse_of(@implications) and @are_consequences(implied, options)
  claim every label: Text {
    result.has(label) == (suspects.has(label) and @is_unrelated(label, options))
  }

  implying = backward.all_consequences(options)
  suspects.filter(label => not implying.has(label) and not implied.has(label))
}

// Dividing takes a few passes over all the labels involved, so it waits until the searches have
// taken more than that. Most end sooner.
const passes_before_dividing = 8

// This keeps the recursion shallow. A part that's this deep is searched whole.
const most_divisions = 64

// Returns the suspects that lead to a rival of each option, or of a label that the option implies.
fn Rules.opposing_all(
  self,
  take suspects: Set<Text>,
  options: [Text],
  implied: Set<Text>,
  backward: Implications,
  divisions_left: Size = most_divisions,
) -> Set<Text> {
  proved require every label in suspects { backward.leads_back_to(label, @implications) }
  proved require every option in options { @has_consequences(implied, option) }
  decreases (divisions_left, 0)
  claim every label: Text {
    result.has(label)
      == ((old suspects).has(label) and every option in options { @opposes(label, option) })
  }

  // Only a rival that some suspect leads to matters. Seen that way, most options of a large group
  // have the same contested labels as an earlier one, or the same rivals, and need no search.
  relevant = @implications.all_consequences(suspects.keys())
  prove every label in suspects { @has_consequences(relevant, label) }
  rivalries = Rivalries.new(@groups, held: implied, given: relevant)
  room = options.size + relevant.size
  var seen_contested = Set<List<Text>>(), seen_rivals = Set<List<Text>>()
  patience = passes_before_dividing * (implied.size + relevant.size)
  var visited = 0, may_divide = divisions_left > 0
  for at, option in options {
    invariant every label: Text {
      suspects.has(label)
        == ((old suspects).has(label)
          and every earlier in options[..at] { @opposes(label, earlier) })
    }

    invariant every seen in seen_contested {
      every label in suspects { @leads_to_rival_of(label, seen) }
    }

    invariant every seen in seen_rivals {
      every label in suspects { @leads_to_any(label, seen) }
    }

    invariant not may_divide or divisions_left > 0

    if suspects.is_empty() { break }

    contested = rivalries.contested(@implications.consequences(option))
    prove every held in contested { @implications.leads_to(option, held) }
    prove every held in contested { implied.has(held) }
    prove every label in suspects {
      @opposes(label, option) == @leads_to_rival_of(label, contested)
    } by {
      only_contested_labels_matter(self, rivalries, implied, relevant, label, option, contested)
    }

    if seen_contested.has(contested) { continue }

    // Options that keep bringing new rivals usually differ in some group, as products do in brand.
    if may_divide and visited > patience {
      if rivalries.most_decisive_group(backward) is some(id) {
        members = @groups.all[id].labels
        in_play = members.intersection(implied).union(members.intersection(relevant))
        return @opposing_in_parts(suspects, options[at..], in_play, divisions_left - 1)
      }

      may_divide = false
    }

    rivals = rivalries.rivals_of(contested)
    prove every label in suspects {
      @leads_to_any(label, rivals) == @leads_to_rival_of(label, contested)
    } by {
      only_relevant_rivals_matter(self, rivalries, implied, relevant, label, contested, rivals)
    }

    visited = visited.saturating_add(rivals.size)
    if not seen_rivals.has(rivals) {
      opposing = backward.all_consequences(rivals)
      prove every label in suspects { opposing.has(label) == @leads_to_any(label, rivals) } by {
        search_finds_the_opposing(self, backward, label, rivals)
      }

      visited = visited.saturating_add(opposing.size)
      suspects.retain_all(opposing)
    }

    // To keep a long list for every option would take quadratic memory.
    if contested.size <= room / (seen_contested.size + 1) { seen_contested.add(contested) }
    if rivals.size <= room / (seen_rivals.size + 1) { seen_rivals.add(rivals) }
  }

  suspects
}

// Whether the two labels, with all that they imply, include two rivals.
spec fn Rules.clash(self, one: Str, other: Str) -> Bool {
  @has_rivals(label => @implications.leads_to(one, label) or @implications.leads_to(other, label))
}

// Whether a label clashes with every option of a required group, though it doesn't clash by itself,
// and nor do all of the options.
spec fn Rules.rules_out(self, label: Str, id: GroupId) -> Bool {
  opaque
  id < @groups.all.size
    and @groups.all[id].is_required
    and not @clashes_by_itself(label)
    and (any option in @groups.all[id].labels { not @clashes_by_itself(option) })
    and every option in @groups.all[id].labels { @clash(label, option) }
}

spec fn Rules.rules_out_named(self, label: Str, name: Str) -> Bool {
  any id: GroupId {
    id < @groups.all.size and @groups.all[id].name == name and @rules_out(label, id)
  }
}
