// Finds the labels that their own implications rule out.

part of labelsets

// A label that no set can have, and a conflict that choosing it would cause.
pub data Unusable { label: Text, conflict: Conflict }

// Finds the labels that imply one of their own rivals, or two labels that exclude each other.
pub fn Rules.unusable(self) -> List<Unusable> {
  claim every label: Text {
    result.any(found => found.label == label) == @leads_to_rivals(label)
  }

  claim every found in result {
    @is_conflict_among(found.conflict, choice => choice == found.label)
  }

  var found = List<Unusable>()
  sources = @implications.sources()
  for label in sources {
    if @own_conflict(label) is some(conflict) { found.push(Unusable { label, conflict }) }
  }

  prove every label: Text {
    if @leads_to_rivals(label) { sources.has(label) }
  } by {
    implications.only_sources_lead_on(@implications, label)
  }

  found
}

fn Rules.own_conflict(self, label: Str) -> Conflict? {
  claim (result is not none) == @leads_to_rivals(label)
  claim if result is some(conflict) { @is_conflict_among(conflict, choice => choice == label) }

  _ = @groups.holders(explain(@implications, Set<Text>.of([label]))) catch conflict {
    return conflict
  }

  none
}

spec fn Rules.leads_to_rivals(self, label: Str) -> Bool {
  any a: Text {
    any b: Text {
      @implications.leads_to(label, a)
        and @implications.leads_to(label, b)
        and @groups.are_rivals(a, b)
    }
  }
}
