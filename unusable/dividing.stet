// Divides the search for the labels that rule out a required group, when it's too long to make
// whole.

part of labelsets

// Some of the suspects, and the options to try them against.
data Part { suspects: Set<Text>, options: Set<Text> }

// Some labels, by which half of a group they lead to.
data Sides { first: Set<Text>, second: Set<Text>, neither: Set<Text> }

// Gives the same answer as `opposing_all`, from a search of each part that these rivals make.
fn Rules.opposing_in_parts(
  self,
  take suspects: Set<Text>,
  options: [Text],
  rivals: Set<Text>,
  divisions_left: Size,
) -> Set<Text> {
  proved require @groups.are_all_rivals(rivals)
  decreases (divisions_left, 1)
  claim every label: Text {
    result.has(label)
      == ((old suspects).has(label) and every option in options { @opposes(label, option) })
  }

  parts = @divide(suspects, Set.of(options), rivals)
  for at, part in parts {
    invariant every label: Text {
      suspects.has(label)
        == ((old suspects).has(label) and every earlier in parts[..at] { @passes(label, earlier) })
    }

    standing = part.suspects.intersection(suspects)
    if standing.is_empty() or part.options.is_empty() { continue }

    tried = part.options.keys()
    backward = @implications.reversed_from(standing.keys())

    // allow(deep-input): `divisions_left` starts at `most_divisions`, and falls with each division.
    opposing = @opposing_all(
      standing,
      tried,
      @implications.all_consequences(tried),
      backward,
      divisions_left,
    )
    suspects.retain(label => opposing.has(label) or not part.suspects.has(label))
  }

  suspects
}

// Splits the rivals in half. A suspect that leads to one half opposes each option that leads to the
// other, so those pairs are left out of the parts.
fn Rules.divide(
  self,
  suspects: Set<Text>,
  take options: Set<Text>,
  rivals: Set<Text>,
) -> List<Part> {
  proved require @groups.are_all_rivals(rivals)
  claim every part in result {
    every option in part.options { (old options).has(option) }
  }

  claim every label in suspects {
    every option in old options {
      @opposes(label, option)
        or any part in result { part.suspects.has(label) and part.options.has(option) }
    }
  }

  first = rivals.keys()[..rivals.size / 2]
  second = rivals.difference(Set.of(first)).keys()
  ours = @sides(suspects, first, second)
  theirs = @sides(options, first, second)
  prove every label: Text {
    every option: Text {
      if (ours.first.has(label) and theirs.second.has(option))
          or (ours.second.has(label) and theirs.first.has(option)) {
        @opposes(label, option)
      }
    }
  } by {
    halves_oppose(self, label, option, first, second)
    halves_oppose(self, label, option, second, first)
  }

  [
    Part { suspects: suspects.difference(ours.neither), options: theirs.neither },
    Part { suspects: ours.first, options: theirs.first },
    Part { suspects: ours.second, options: theirs.second },
    Part { suspects: ours.neither, options },
  ]
}

fn Rules.sides(self, labels: Set<Text>, first: [Text], second: [Text]) -> Sides {
  claim every label: Text {
    result.first.has(label) == (labels.has(label) and @leads_to_any(label, first))
      and result.second.has(label) == (labels.has(label) and @leads_to_any(label, second))
      and result.neither.has(label)
        == (labels.has(label) and not result.first.has(label) and not result.second.has(label))
  }

  backward = @implications.reversed_from(labels.keys())
  to_first = backward.all_consequences(first)
  to_second = backward.all_consequences(second)
  Sides {
    first: labels.intersection(to_first),
    second: labels.intersection(to_second),
    neither: labels.filter(label => not to_first.has(label) and not to_second.has(label)),
  }
}

// Whether the label opposes each of the part's options, if it's one of the part's suspects.
spec fn Rules.passes(self, label: Str, part: Part) -> Bool {
  not part.suspects.has(label) or every option in part.options { @opposes(label, option) }
}
