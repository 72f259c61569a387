// Retired names, and the labels that have replaced them.

import ./rule { BadRule, Rule }

// Each retired name maps straight to the end of its chain of replacements.
pub type Renames {
  // Every set keeps its rules' Renames, so the map is shared, as a Frozen, and never copied. But a
  // `const` can't hold a Frozen, so this is none if no name is retired. With an empty map there, no
  // caller could keep any `Rules` in a constant. As it is, only those who retire a name can't.
  current_names: Frozen<Map<Text, Text>>?,
}
  claim if @current_names is some(ends) {
    every _, label in ends { not ends.has(label) }
  }

pub data Renamed { name: Text, replacement: Text }

pub fn Renames.new(declared: [Rule]) -> Renames fails BadRule {
  claim if succeeds { result.match_rules(declared) }
  claim if succeeds {
    every name: Text {
      not is_retired_twice(declared, name) and not is_retired_forever(declared, name)
    }
  }

  claim succeeds or fails :retired_twice(_) or fails :retired_in_cycle(_)
  claim if fails :retired_twice(name) { is_retired_twice(declared, name) }
  claim if fails :retired_in_cycle(name) { is_retired_forever(declared, name) }

  links = replacements(declared)
  prove every names: Set<Text> {
    is_endless(links, names) == replace_each_other(declared, names)
  }

  ends = follow_chains(links)
  Renames { current_names: if ends.is_empty() { none } else { Frozen.of(ends) } }
}

// Returns the label that a name means today.
pub fn Renames.current(self, name: Str) -> Str {
  if @current_names is some(ends) { current_name(ends, name) } else { name }
}

// Returns the labels that some names mean today, in order and without repeats.
pub fn Renames.current_set(self, names: [Text]) -> Set<Text> {
  claim every label: Text { result.has(label) == @is_named(names, label) }

  var labels = Set<Text>()
  for name in names { labels.add(@current(name)) }
  labels
}

// Returns each name in these lists that's retired, once, with the label that it means today.
pub fn Renames.retired_among(self, lists: [[Text]]) -> List<Renamed> {
  claim every renamed: Renamed {
    result.has(renamed) == ((any names in lists { names.has(renamed.name) }) and @replace(renamed))
  }

  ends = @current_names else return []
  retired = Set.of(lists.flat_map(names => names.filter(name => ends.has(name))))
  retired.map(name => Renamed { name, replacement: @current(name) })
}

fn current_name(current_names: Map<Text, Text>, name: Str) -> Str {
  current_names.get(name) else name
}

// Returns each retired name's declared replacement, which may be retired too.
fn replacements(declared: [Rule]) -> Map<Text, Text> fails BadRule {
  claim if succeeds {
    every name: Text { result.has(name) == is_retired(declared, name) }
  }

  claim if succeeds {
    every rule in declared {
      if rule is :retired(name, next) { result.get(name) == next }
    }
  }

  claim succeeds or fails :retired_twice(_)
  claim if fails :retired_twice(name) { is_retired_twice(declared, name) }

  var found = Map<Text, Text>()
  for rule in declared {
    invariant every from, to in found { retires(declared, from, to) }

    :retired(name, next) = rule else continue
    prove retires(declared, name, next)
    if found.get_or_insert(name, next) != next { fail :retired_twice(name) }
  }

  found
}

// Returns where each name's chain ends. It follows each link once, however many chains share it.
fn follow_chains(links: Map<Text, Text>) -> Map<Text, Text> fails BadRule {
  claim if succeeds {
    are_chain_ends(result, links) and every name, _ in links { result.has(name) }
  }

  claim if succeeds { avoids_cycles(result, links) } else { fails :retired_in_cycle(_) }
  claim if fails :retired_in_cycle(name) {
    any names: Set<Text> { is_endless(links, names) and names.has(name) }
  }

  var ends = Map<Text, Text>(), unfollowed = copy links
  for start, _ in links {
    invariant are_chain_ends(ends, links)
    invariant avoids_cycles(ends, links)
    invariant every name, _ in links { unfollowed.has(name) or ends.has(name) }
    invariant every name, _ in links { _rest.has(name) or ends.has(name) }
    invariant every name, next in unfollowed { links.get(name) == next and not ends.has(name) }

    var chain = Set<Text>(), last = start
    while unfollowed.swap_remove(last) is some(next) {
      decreases unfollowed.size
      invariant last == start or chain.has(start)
      invariant every name, to in unfollowed {
        links.get(name) == to and not ends.has(name) and not chain.has(name)
      }

      invariant every name in chain {
        not ends.has(name) and links.get(name) is some(to) and (to == last or chain.has(to))
      }

      invariant every name, _ in links { unfollowed.has(name) or ends.has(name) or chain.has(name) }
      invariant every names: Set<Text> {
        every name in chain {
          if is_endless(links, names) and names.has(name) { names.has(last) }
        }
      }

      chain.add(last)
      last = next
    }

    prove if chain.has(last) { is_endless(links, chain) }

    // A link that was followed before is in an earlier chain, or else this one has looped back.
    if links.has(last) { last = ends.get(last) else fail :retired_in_cycle(last) }
    spec before = ends
    for name in chain {
      invariant every other: Text {
        ends.get(other)
          == if chain.has(other) and not _rest.has(other) { some(last) } else { before.get(other) }
      }

      ends[name] = last
    }
  }

  ends
}

// Each of these ends is a name with no link, and is also where the next name in the chain ends.
spec fn are_chain_ends(ends: Map<Text, Text>, links: Map<Text, Text>) -> Bool {
  every name, end in ends {
    not links.has(end) and links.get(name) is some(next) and current_name(ends, next) == end
  }
}

// Whether each of these names links to another of them, so that none has a chain that ends.
spec fn is_endless(links: Map<Text, Text>, names: Set<Text>) -> Bool {
  opaque
  every name in names { links.get(name) is some(next) and names.has(next) }
}

spec fn avoids_cycles(ends: Map<Text, Text>, links: Map<Text, Text>) -> Bool {
  every names: Set<Text> {
    every name, _ in ends { not (is_endless(links, names) and names.has(name)) }
  }
}

spec fn retires(declared: [Rule], name: Str, replacement: Str) -> Bool {
  any rule in declared {
    rule is :retired(from, to) and from == name and to == replacement
  }
}

pub spec fn is_retired_twice(declared: [Rule], name: Str) -> Bool {
  any a: Text {
    any b: Text {
      a != b and retires(declared, name, a) and retires(declared, name, b)
    }
  }
}

// Whether a name's replacements never reach one that's in use.
pub spec fn is_retired_forever(declared: [Rule], name: Str) -> Bool {
  any names: Set<Text> { replace_each_other(declared, names) and names.has(name) }
}

spec fn replace_each_other(declared: [Rule], names: Set<Text>) -> Bool {
  opaque
  every name in names {
    any next in names { retires(declared, name, next) }
  }
}

// A retired name means what its replacement means, which is never retired. Others mean themselves.
pub spec fn Renames.match_rules(self, declared: [Rule]) -> Bool {
  (every rule in declared {
    if rule is :retired(name, next) { @current(name) == @current(next) }
  })
    and (every name: Text { not is_retired(declared, @current(name)) })
    and every name: Text { is_retired(declared, name) or @current(name) == name }
}

spec fn is_retired(declared: [Rule], name: Str) -> Bool {
  any rule in declared { rule is :retired(retired, _) and retired == name }
}

// Whether one of the names means this label.
pub spec fn Renames.is_named(self, names: [Text], label: Str) -> Bool {
  any name in names { @current(name) == label }
}

// Whether the name is retired, and means this replacement today.
pub spec fn Renames.replace(self, renamed: Renamed) -> Bool {
  renamed.replacement == @current(renamed.name) and renamed.replacement != renamed.name
}
