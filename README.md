# labelsets
A Stet package that checks and edits sets of labels, such as the tags on a ticket or a photo. You
declare which labels imply others, which exclude each other and which names are retired. It keeps
each set consistent, and remembers which labels were chosen and which merely follow.

Add it to your program with `stet add PATH/TO/THIS/FOLDER local/labelsets`.

```stet
import local/labelsets { Rules }

fn main() {
  rules = Rules.new([
    :implies("outage", "high"),
    :exactly_one("priority", ["low", "high"], :displace),
    :retired("downtime", "outage"),
  ])

  outcome = rules.apply(["low"], add: ["downtime"])
  for label, reason in outcome.set.reasons { Console.print("{label}: {reason}") }
  for lost in outcome.displaced { Console.print("{lost.by} displaced {lost.label}") }

  saved = outcome.set.chosen()
  _ = rules.apply(saved, remove: ["high"]) catch refusal { Console.print("refused: {refusal}") }
}
```
```text
outage: chosen
high: implied by outage
high displaced low
refused: high is still implied by outage
```

**Save `set.chosen()`, and pass that to the next edit.** `set.labels()` is for showing and searching.
If you passed it back, every implied label would become a choice. demo/main.stet is a longer example.

## Rules
| Rule | Meaning |
|-|-|
| `:implies(a, b)` | A set that has `a` has `b`. Implications may form chains and cycles. |
| `:excludes(a, b, policy)` | No set has both. This is a group of two, named `a/b`. |
| `:at_most_one(group, labels, policy)` | No set has two of these. A label may be in several groups. |
| `:exactly_one(group, labels, policy)` | Every set has just one of these, chosen or implied. |
| `:retired(name, replacement)` | The name means its replacement in choices, edits and other rules. |

A label is any text, compared exactly, and needn't be declared. To keep rules in a file, put a
`List<Rule>` in a record of yours that `is Json`, as tests/config.tests does.

A group's policy applies when an edit adds or implies a rival of the label that the group holds.

| Policy | What happens |
|-|-|
| `:refuse` | The edit is refused, unless its own removals take the holder away. This wins over other groups' policies. |
| `:displace` | The holder is dropped. If a choice that stays still implies it, the edit is refused. |
| `:cascade` | The holder is dropped, along with every choice that implies it. |

## Calls
| Call | What it returns |
|-|-|
| `Rules.new(declared)` | Rules to use on any number of sets. It fails with a `BadRule`, such as a cycle of retired names. |
| `rules.check(chosen)` | The `LabelSet` that these choices make. It displaces nothing. |
| `rules.apply(chosen, add: […], remove: […])` | An `Outcome`: the new `set`, the choices that were `displaced`, and the names that were `renamed`. |
| `rules.unusable()` | Each label that implies its own rival, or two rivals, with the `conflict`. |
| `rules.current_name(name)` | The label that a name means today. |
| `set.has(label)`, `set.labels()`, `set.chosen()` | What's in a set, by current names. |
| `set.reasons` | A Map from each label to its `Reason`: `is_chosen`, and the chosen labels that it's `implied_by`. |

`check` and `apply` fail with a `Refusal`, which you can print or match on. An edit is accepted or
refused as a whole. If saved choices fail `check` after the rules change, `apply` can still mend them.

| Refusal | Why |
|-|-|
| `:still_implied(label, by)` | The chosen labels in `by` imply a label that was removed. |
| `:conflict(conflict)` | Two rivals would be together. It has the `group`, and the label and reason of the `first` and `second`. |
| `:missing(group, options)` | A group that needs exactly one label would have none. |
| `:added_and_removed(label)` | The edit contradicts itself. |

A call follows each choice's implications separately, and `unusable` does so for every label that
implies anything. In a tree of a million labels, an edit took about 8 µs and `unusable` about a
second. Depth costs more than size: on one chain of 10,000 implications, `unusable` took 6 seconds.

## What's proved
These hold for all rules and inputs, for calls that return.
- The implications, groups and retired names in use are the ones that were declared.
- A set from `check` or `apply` has all that its labels imply, no two rivals, a label from each
  required group, and no retired name.
- Each label is chosen or follows from a choice, so it disappears with its last support. Its reason
  names exactly the other choices that imply it.
- `check` keeps every choice, and refuses only choices whose set would break a group's rule.
- After an accepted edit, what was added is chosen and what was removed is gone. Nothing else becomes
  chosen, and every other choice stays unless it's reported as displaced.
- A choice is displaced only for a rival that the edit brought in, and as the reported group's policy
  allows.
- `:still_implied` names at least one choice, and only ones that imply the label. It names them all,
  apart from any that the same edit removes or could displace.
- `unusable` lists exactly the labels that, with their implications, include two rivals.
- None of the package's own lookups can panic.

## What's only tested
- That `apply` accepts the edits that it should, and displaces all that it should, and that `:refuse`
  wins over other policies.
- Which refusal is given, what a conflict or a missing group reports, and which rules are a `BadRule`.
- The `renamed` list, the order of results and the wording of messages.
- That calls end.

The tests are examples, and a comparison with a plain model on 2,000 random sets of rules.
