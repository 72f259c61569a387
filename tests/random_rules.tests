// Draws rules and edits over a few names, for comparisons.tests.

import labelsets { Policy, Rule }
import random

pub const names: List<Text> = ["a", "b", "c", "d", "e", "f", "g"]

fn any_name(edit rng: random.Rng) -> Text { names[rng.below(names.size)] }

pub fn some_names(edit rng: random.Rng, least: Size, most: Size) -> List<Text> {
  count = least + rng.below(most - least + 1)
  List.filled_by(count, _ => any_name(edit rng))
}

// Returns up to two names, most of which are among those known. The others may be those of other
// groups.
pub fn some_resets(edit rng: random.Rng, known: [Text]) -> List<Text> {
  count = rng.below(3)
  List.filled_by(count, _ => {
    if rng.below(10) == 0 { "group{rng.below(8)}" } else { known[rng.below(known.size)] }
  })
}

pub fn any_rule(edit rng: random.Rng, number: Int) -> Rule {
  policy = Policy.all[rng.below(Policy.all.size)]
  match rng.below(10) {
    0 => :retired(any_name(edit rng), any_name(edit rng))
    1 => :exactly_one("group{number}", some_names(edit rng, 1, 4), policy)
    2..=3 => :at_most_one("group{number}", some_names(edit rng, 0, 4), policy)
    4..=5 => :excludes(any_name(edit rng), any_name(edit rng), policy)
    else => :implies(any_name(edit rng), any_name(edit rng))
  }
}

// Returns some random rules, and up to three required groups with defaults, in any order.
pub fn rules_with_defaults(edit rng: random.Rng) -> List<Rule> {
  count = rng.below(8)
  var declared = List.filled_by(count, number => any_rule(edit rng, number))
  for number in 0..=rng.below(3) {
    var options = some_names(edit rng, 1, 3)
    declared.push(:exactly_one("filled{number}", options, Policy.all[rng.below(Policy.all.size)]))
    rng.shuffle(edit options)
    declared.push(:defaults("filled{number}", options[rng.below(options.size)..]))
  }

  rng.shuffle(edit declared)
  declared
}

// The rules above seldom have enough exclusions to rule out a group of several options.
pub fn crowded_rules(edit rng: random.Rng, labels: [Text], count: Size) -> List<Rule> {
  List.filled_by(count, number => {
    var drawn = copy labels
    rng.shuffle(edit drawn)
    match number {
      0..=1 => Rule.exactly_one("group{number}", drawn[..2 + rng.below(5)], :refuse)
      2 => Rule.at_most_one("group{number}", drawn[..2 + rng.below(5)], :refuse)
      _ if number % 2 == 0 => Rule.excludes(drawn[0], drawn[1], :refuse)
      else => Rule.implies(drawn[0], drawn[1])
    }
  })
}
