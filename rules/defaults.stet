// The labels that required groups fall back on, when the choices leave them empty.

import ./groups { GroupId, Groups }
import ./renames { Renames }
import ./rule { BadRule, Rule }

// One group's defaults, best first, by their current names.
pub data Defaults { group: GroupId, labels: List<Text> }

// Returns the defaults in the order of their rules, which is the order that groups are filled in.
pub fn read_defaults(declared: [Rule], names: Renames, groups: Groups) -> List<Defaults>
    fails BadRule {
  // Rules with no defaults don't pay for the index.
  if not declared.any(rule => rule is :defaults(_, _)) { return [] }

  ids = groups.required_by_name()
  var found = List<Defaults>(), seen = Set<Text>()
  for rule in declared {
    :defaults(name, given) = rule else continue
    group = ids.get(name) else fail :no_required_group(name)
    if not seen.add(name) { fail :defaults_twice(name) }
    if given.is_empty() { fail :no_defaults(name) }

    labels: List<Text> = given.map(label => names.current(label))
    for label in labels {
      if not groups.all[group].labels.has(label) { fail :not_an_option(name, label) }
    }

    found.push(Defaults { group, labels })
  }

  found
}

// Whether the `defaults` rules among these have the mistake.
pub spec fn have_mistake(declared: [Rule], names: Renames, mistake: BadRule) -> Bool {
  match mistake {
    :no_required_group(name) => (any rule in declared { gives_defaults(rule, name) })
      and not any rule in declared { rule is :exactly_one(group, _, _) and group == name }
    :no_defaults(name) => any rule in declared {
      rule is :defaults(group, given) and group == name and given.is_empty()
    }
    :not_an_option(name, label) => is_default(declared, names, name, label)
      and any rule in declared {
        rule is :exactly_one(group, options, _)
          and group == name
          and not names.is_named(options, label)
      }
    :defaults_twice(name) => declared.count(rule => gives_defaults(rule, name)) > 1
    else => false
  }
}

spec fn gives_defaults(rule: Rule, name: Str) -> Bool {
  rule is :defaults(group, _) and group == name
}

spec fn is_default(declared: [Rule], names: Renames, name: Str, label: Str) -> Bool {
  any rule in declared {
    rule is :defaults(group, given) and group == name and names.is_named(given, label)
  }
}
