// A step of `unusable`, which runs a search, and divides it into parts if it's too long to make
// whole. Options that keep bringing new rivals usually differ in some group, as products do in
// brand.

part of labelsets

// Dividing takes a few passes over all the labels involved, so it waits until a search has taken
// more than that. Most end sooner.
const passes_before_dividing = 8

// This keeps the recursion shallow. A part that's this deep is searched whole.
const most_divisions = 64

// Some of the suspects, and the options to try them against.
data Part { suspects: Set<Text>, options: Set<Text> }

// The suspects that a search has kept, and the parts in which they still have to be tried.
data Progress { suspects: Set<Text>, parts: List<Part> }

// Some labels, by which half of a group they lead to.
data Sides { first: Set<Text>, second: Set<Text>, neither: Set<Text> }

// Returns the suspects that oppose every option, in their order.
fn Rules.opposing_all(
  self,
  take suspects: Set<Text>,
  options: [Text],
  backward: Implications,
) -> Set<Text> {
  proved require backward.is_reverse_of(@implications)
  proved require every option in options { not @clashes_by_itself(option) }
  claim every label: Text {
    result.has(label) == ((old suspects).has(label) and @opposes_all(label, options))
  }

  var progress = search_or_divide(Search.new(self, backward, suspects, options), may_divide: true)
  if progress.parts.is_empty() { return progress.suspects }

  var cleared = Set<Text>()
  @search_parts(progress.parts, edit cleared, most_divisions - 1)
  progress.suspects.retain(label => not cleared.has(label))
  progress.suspects
}

// Adds to `cleared` each suspect that can stand with one of the options of a part that it's in.
fn Rules.search_parts(self, take parts: List<Part>, edit cleared: Set<Text>, divisions_left: Size) {
  proved require @have_sound_options(parts)
  decreases divisions_left
  claim every label: Text {
    cleared.has(label) == ((old cleared).has(label) or not @passes_all(label, old parts))
  }

  for part in take parts {
    smaller = @search_part(part, edit cleared, may_divide: divisions_left > 0)

    // allow(deep-input): `divisions_left` starts below `most_divisions`, and falls with each call.
    if divisions_left > 0 { @search_parts(smaller, edit cleared, divisions_left - 1) }
  }
}

// Tries the part's suspects that aren't cleared yet, and returns any parts that it's divided into.
fn Rules.search_part(
  self,
  take part: Part,
  edit cleared: Set<Text>,
  may_divide: Bool,
) -> List<Part> {
  proved require every option in part.options { not @clashes_by_itself(option) }
  claim @have_sound_options(result) and (may_divide or result.is_empty())
  claim every label: Text {
    (not cleared.has(label) and @passes_all(label, result))
      == (not (old cleared).has(label) and @passes(label, old part))
  }

  if part.options.is_empty() { return [] }

  part.suspects.retain(label => not cleared.has(label))
  if part.suspects.is_empty() { return [] }

  suspects = part.suspects.keys()
  prove every label: Text {
    suspects.has(label) == ((old part).suspects.has(label) and not cleared.has(label))
  }

  // A search back through all of the implications would visit the labels of other parts too.
  backward = @implications.reversed_from(suspects)
  options = part.options.into_list()
  progress = search_or_divide(Search.new(self, backward, part.suspects, options), may_divide)
  prove every label: Text {
    progress.suspects.has(label) or @passes_all(label, progress.parts)
  }

  cleared.extend(suspects.filter(label => not progress.suspects.has(label)))
  progress.parts
}

// Runs the search to its end, unless it's long and there's a group to divide the rest of it by.
fn search_or_divide(take search: Search, may_divide: Bool) -> Progress {
  spec rules = (old search).rules

  claim every label: Text {
    (old search).will_keep(label)
      == (result.suspects.has(label) and rules.passes_all(label, result.parts))
  }

  claim every label: Text {
    if result.suspects.has(label) { (old search).suspects.has(label) }
  }

  claim may_divide or result.parts.is_empty()
  claim every part in result.parts {
    (every label in part.suspects { result.suspects.has(label) })
      and every option in part.options { (old search).untried.has(option) }
  }

  search.run(visit_limit: passes_before_dividing * (search.implied.size + search.relevant.size))
  if may_divide and not search.is_done() and search.most_decisive_group() is some(id) {
    members = search.rules.groups.all[id].labels
    rivals = members.intersection(search.implied).union(members.intersection(search.relevant))
    parts = search.rules.divide(search.suspects, Set.of(search.untried), rivals)
    return Progress { suspects: search.suspects, parts }
  }

  search.run()
  Progress { suspects: search.suspects, parts: [] }
}

// Returns a group in which the options bring two or more labels, if there is one. It's the one that
// seems to decide the most, going by how many they bring, and by how many labels imply its relevant
// ones.
fn Search.most_decisive_group(self) -> GroupId? {
  claim if result is some(id) { id < @rules.groups.all.size }

  var brought = Map<GroupId, Int>()
  for _, ids in @rivalries.by_label {
    for id in ids { brought.increment(id) }
  }

  relevant = @rivalries.given_by_group
  relevant.keys()
    .filter(id => brought.get(id) is some(count) and count > 1)
    .max_by(
      id => F64(brought[id]) * relevant[id].sum(label => F64(1 + @backward.count_from(label)))
    )
}

// Splits the rivals in half. Each suspect and each option leads to the first half, the second or
// neither. A pair that leads to opposite halves needs no search, since it has two rivals. The
// four parts cover the other seven kinds of pair, as numbered here.
//
//                        option
//                        first   second   neither
//   suspect   first        2       -         1
//             second       -       3         1
//             neither      4       4         4
fn Rules.divide(
  self,
  suspects: Set<Text>,
  take options: Set<Text>,
  rivals: Set<Text>,
) -> List<Part> {
  proved require @groups.are_all_rivals(rivals)
  claim every part in result {
    (every label in part.suspects { suspects.has(label) })
      and every option in part.options { (old options).has(option) }
  }

  claim every label in suspects {
    every option in old options {
      @opposes(label, option)
        or any part in result { part.suspects.has(label) and part.options.has(option) }
    }
  }

  first = rivals.keys()[..rivals.size / 2]
  second = rivals.difference(Set.of(first)).keys()
  ours = @sides(suspects, first, second)
  theirs = @sides(options, first, second)
  prove every label: Text {
    every option: Text {
      if (ours.first.has(label) and theirs.second.has(option))
          or (ours.second.has(label) and theirs.first.has(option)) {
        @opposes(label, option)
      }
    }
  } by {
    halves_oppose(self, label, option, first, second)
    halves_oppose(self, label, option, second, first)
  }

  [
    Part { suspects: suspects.difference(ours.neither), options: theirs.neither },
    Part { suspects: ours.first, options: theirs.first },
    Part { suspects: ours.second, options: theirs.second },
    Part { suspects: ours.neither, options },
  ]
}

fn Rules.sides(self, labels: Set<Text>, first: [Text], second: [Text]) -> Sides {
  claim every label: Text {
    result.first.has(label) == (labels.has(label) and @leads_to_any(label, first))
      and result.second.has(label) == (labels.has(label) and @leads_to_any(label, second))
      and result.neither.has(label)
        == (labels.has(label) and not result.first.has(label) and not result.second.has(label))
  }

  backward = @implications.reversed_from(labels.keys())
  to_first = backward.all_consequences(first)
  to_second = backward.all_consequences(second)
  Sides {
    first: labels.intersection(to_first),
    second: labels.intersection(to_second),
    neither: labels.filter(label => not to_first.has(label) and not to_second.has(label)),
  }
}

// Whether the label opposes each of the part's options, if it's one of the part's suspects.
spec fn Rules.passes(self, label: Str, part: Part) -> Bool {
  opaque
  not part.suspects.has(label) or every option in part.options { @opposes(label, option) }
}

spec fn Rules.passes_all(self, label: Str, parts: [Part]) -> Bool {
  every part in parts { @passes(label, part) }
}

spec fn Rules.have_sound_options(self, parts: [Part]) -> Bool {
  every part in parts {
    every option in part.options { not @clashes_by_itself(option) }
  }
}
