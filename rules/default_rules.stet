// Checks and reads the `defaults` rules, which give the labels that required groups fall back on.
// filling.stet puts them to use.

import ./groups { GroupId, Groups }
import ./renames { Renames }
import ./rule { BadRule, Rule }

// One group's defaults, best first, by their current names.
pub data Defaults { group: GroupId, labels: List<Text> }

// Returns the defaults in the order of their rules, which is the order that groups are filled in.
pub fn read_defaults(declared: [Rule], names: Renames, groups: Groups) -> List<Defaults>
    fails BadRule {
  proved require has_required_groups_of(groups, declared, names)
  claim if succeeds {
    are_options(result, groups) and match_rules(result, declared, names, groups)
  }

  claim if succeeds {
    every mistake: BadRule { not have_mistake(declared, names, mistake) }
  }

  claim if fails mistake { have_mistake(declared, names, mistake) }

  // Rules with no defaults don't pay for the index.
  if not declared.any(rule => rule is :defaults(_, _)) { return [] }

  ids = groups.required_by_name()
  var found = List<Defaults>(), seen = Set<Text>()
  for at, rule in declared {
    invariant every earlier in declared[..at] { is_sound(earlier, names, groups) }
    invariant every name: Text {
      declared[..at].count(earlier => gives_defaults(earlier, name))
        == if seen.has(name) { 1 } else { 0 }
    }

    :defaults(name, given) = rule else continue
    group = ids.get(name) else fail :no_required_group(name)
    if not seen.add(name) { fail :defaults_twice(name) }
    if given.is_empty() { fail :no_defaults(name) }

    labels: List<Text> = given.map(label => names.current(label))
    for label in labels {
      if not groups.all[group].labels.has(label) { fail :not_an_option(name, label) }
    }

    found.push(Defaults { group, labels })
  }

  found
}

// Whether each of these lists is for a required group, and has only options of that group.
pub spec fn are_options(all: [Defaults], groups: Groups) -> Bool {
  every offered in all {
    offered.group < groups.all.size
      and groups.all[offered.group].is_required
      and every label in offered.labels { groups.has(offered.group, label) }
  }
}

// Whether these are just the defaults that were declared, in the same order.
pub spec fn match_rules(all: [Defaults], declared: [Rule], names: Renames, groups: Groups) -> Bool {
  default_rules = declared.filter(rule => rule is :defaults(_, _))
  all.size == default_rules.size
    and every at, offered in all { declares(default_rules[at], offered, names, groups) }
}

spec fn declares(rule: Rule, offered: Defaults, names: Renames, groups: Groups) -> Bool {
  rule is :defaults(name, given)
    and groups.is_required_as(offered.group, name)
    and offered.labels.size == given.size
    and every rank, label in given { offered.labels[rank] == names.current(label) }
}

// Whether each `exactly_one` rule has a required group of its name, and each of those has its
// labels.
pub spec fn has_required_groups_of(groups: Groups, declared: [Rule], names: Renames) -> Bool {
  (every name: Text {
    (any id: GroupId { groups.is_required_as(id, name) }) == is_required(declared, name)
  })
    and every rule in declared {
      every id: GroupId {
        if rule is :exactly_one(name, options, _) and groups.is_required_as(id, name) {
          every label: Text { groups.has(id, label) == names.is_named(options, label) }
        }
      }
    }
}

spec fn is_sound(rule: Rule, names: Renames, groups: Groups) -> Bool {
  :defaults(name, given) = rule else return true
  given.size > 0 and any id: GroupId {
    groups.is_required_as(id, name)
      and every label in given { groups.has(id, names.current(label)) }
  }
}

// Whether the `defaults` rules among these have the mistake.
pub spec fn have_mistake(declared: [Rule], names: Renames, mistake: BadRule) -> Bool {
  match mistake {
    :no_required_group(name) =>
      (any rule in declared { gives_defaults(rule, name) }) and not is_required(declared, name)
    :no_defaults(name) => any rule in declared {
      rule is :defaults(group, given) and group == name and given.is_empty()
    }
    :not_an_option(name, label) => is_default(declared, names, name, label)
      and any rule in declared {
        rule is :exactly_one(group, options, _)
          and group == name
          and not names.is_named(options, label)
      }
    :defaults_twice(name) => declared.count(rule => gives_defaults(rule, name)) > 1
    else => false
  }
}

spec fn gives_defaults(rule: Rule, name: Str) -> Bool {
  rule is :defaults(group, _) and group == name
}

spec fn is_default(declared: [Rule], names: Renames, name: Str, label: Str) -> Bool {
  any rule in declared {
    rule is :defaults(group, given) and group == name and names.is_named(given, label)
  }
}

spec fn is_required(declared: [Rule], name: Str) -> Bool {
  any rule in declared { rule is :exactly_one(group, _, _) and group == name }
}
