// The rules as a user declares them. Their order doesn't affect which sets are accepted.

pub type Rule =
  // A set that has the first label has the second too.
  | implies(label: Text, implied: Text)
  // A set can't have both. This is a group of two, whose name is "first/second".
  | excludes(first: Text, second: Text)
  | at_most_one(group: Text, labels: List<Text>)
  | exactly_one(group: Text, labels: List<Text>)
  // The name now means its replacement, in saved choices, in edits and in the other rules.
  | retired(name: Text, replacement: Text)

// A mistake in the rules themselves.
pub type BadRule =
  // Two groups have this name. Whoever meant them as one would get sets with a label from each.
  | duplicate_group(name: Text)
  // A group needs exactly one label and lists none, so every set would be refused.
  | no_options(group: Text)
  // Both sides of an `excludes` mean this label, which would look like a ban and not be one.
  | excludes_itself(label: Text)
  // A name has two different replacements.
  | retired_twice(name: Text)
  // A name's replacements lead back to it.
  | retired_in_cycle(name: Text)

BadRule is Shown {
  fn text(self) -> Text {
    match self {
      :duplicate_group(name) => "two groups are named {name}"
      :no_options(group) => "{group} needs exactly one label, but lists none"
      :excludes_itself(label) => "{label} can't exclude itself"
      :retired_twice(name) => "{name} has two different replacements"
      :retired_in_cycle(name) => "the replacements of {name} lead back to it"
    }
  }
}
