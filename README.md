# labelsets
A Stet package that checks and edits sets of labels, such as the tags on a ticket or a photo. You
declare which labels imply others, which exclude each other and which names are retired. It keeps
each set consistent, and remembers which labels were chosen and which merely follow.

Add it to your program with `stet add PATH/TO/THIS/FOLDER local/labelsets`.

```stet
import local/labelsets { Rules }

fn main() {
  rules = Rules.new([
    :implies("outage", "high"),
    :exactly_one("priority", ["low", "high"], :displace),
    :retired("downtime", "outage"),
  ])

  outcome = rules.apply(["low"], add: ["downtime"])
  for label, reason in outcome.set.reasons { Console.print("{label}: {reason}") }
  for lost in outcome.displaced { Console.print("{lost.by} displaced {lost.label}") }

  saved = outcome.set.chosen()
  _ = rules.apply(saved, remove: ["high"]) catch refusal { Console.print("refused: {refusal}") }
}
```
```text
outage: chosen
high: implied by outage
high displaced low
refused: high is still implied by outage
```

**Save `set.chosen()`, and pass that to the next edit.** `set.labels()` is for showing and searching.
If you passed it back, every implied label and default would become a choice. demo/main.stet is a
longer example.

## Rules
| Rule | Meaning |
|-|-|
| `:implies(a, b)` | A set that has `a` has `b`. Implications may form chains and cycles. |
| `:excludes(a, b, policy)` | No set has both. This is a group of two, named `a/b`. |
| `:at_most_one(group, labels, policy)` | No set has two of these. A label may be in several groups. |
| `:exactly_one(group, labels, policy)` | Every set has just one of these, chosen, implied or by default. |
| `:defaults(group, labels)` | If this required group would be empty, it takes the first of these that fits. See below. |
| `:retired(name, replacement)` | The name means its replacement in choices, edits and other rules. |

A label is any text, compared exactly, and needn't be declared. To keep rules in a file, put a
`List<Rule>` in a record of yours that `is Json`, as tests/config.tests does.

A group's policy applies when an edit adds or implies a rival of the label that the group holds.

| Policy | What happens |
|-|-|
| `:refuse` | The edit is refused, unless it removes or resets the holder, or every choice that gives it. This wins over other groups' policies. |
| `:displace` | The holder is dropped. If a choice that stays still implies it, the edit is refused. |
| `:cascade` | The holder is dropped, along with every choice that implies it. |

## Calls
| Call | What it returns |
|-|-|
| `Rules.new(declared)` | Rules to use on any number of sets. It fails with a `BadRule`, such as a cycle of retired names. |
| `rules.check(chosen)` | The `LabelSet` that these choices make. It displaces nothing. |
| `rules.apply(chosen, add: […], remove: […], reset: […])` | An `Outcome`: the new `set`, the choices that were `displaced`, and the names that were `renamed`. |
| `rules.unusable()` | An `Unusable` for each label that its own implications rule out, with the `label` and the `cause`. See below. |
| `rules.current_name(name)` | The label that a name means today. |
| `set.has(label)` | Whether a set has a label. A retired name means its replacement, under the rules that made the set. |
| `set.labels()`, `set.chosen()` | What's in a set, by current names. |
| `set.reasons` | A Map from each label's current name to its `Reason`: `is_chosen`, the chosen labels that it's `implied_by`, any group that it's the `default_for`, and the other defaults in use that it's `implied_by_defaults`. |
| `set == other` | Whether two sets have the same labels for the same reasons, in any order. |

`check` and `apply` fail with a `Refusal`, which you can print or match on. An edit is accepted or
refused as a whole. If saved choices fail `check` after the rules change, `apply` can still mend them.

| Refusal | Why |
|-|-|
| `:still_implied(label, by)` | The chosen labels in `by` imply a label that was removed, or whose group was reset. |
| `:conflict(conflict)` | Two rivals would be together. It has the `group`, and the label and reason of the `first` and `second`. |
| `:comes_with_default(label, groups)` | No choice implies a label that was removed, but the defaults of these groups would bring it. |
| `:missing(group, options)` | A group that needs exactly one label would have none. |
| `:added_and_removed(label)` | The edit contradicts itself. |
| `:no_default(group)` | This name can't be reset, since no required group with defaults has it. |

`check` and `apply` follow each choice's implications separately, and look at each group of the labels
that they find. In a tree of a million labels, an edit took about 8 µs. A label with 5,000 rivals
made it 70 µs.

A set shares its rules' retired names, so it costs the same however many there are. Stet can't keep a
shared value in a `const`, so if your rules retire a name, call `Rules.new` when the program starts. The
`List<Rule>` can still be a constant. Four cores that did nothing but make sets from one such `Rules`
lost about 0.4 µs a call to the sharing. A `Rules.new` for each core avoids that.

## Defaults
```stet
rules = Rules.new([
  :exactly_one("status", ["open", "closed"], :refuse),
  :defaults("status", ["open"]),
  :implies("open", "active"),
])

for label, reason in rules.check(["bug"]).reasons { Console.print("{label}: {reason}") }
```
```text
bug: chosen
open: default for status
active: implied by default open
```

`check` and `apply` first settle the choices and what they imply. Then they take each group with
defaults once, in the order of the `:defaults` rules. A group that has a label by then is left alone.
Any other takes its first default that *fits*: with all that it implies and all that's in the set so
far, it makes no two rivals. A required group that's still empty at the end is refused as `:missing`.

- A default in use isn't chosen, so it isn't saved. Adding it makes it chosen.
- Policies look only at choices. A default gives way to any addition that clashes with it, even in a
  group that refuses. It isn't reported as displaced, and it returns when there's room.
- Removing a label that a default would bring is refused, as in "active comes with the default for
  status". To be rid of it, add another of the group's options.
- Rules are refused with `:no_required_group`, `:no_defaults`, `:not_an_option` or `:defaults_twice`,
  unless each `:defaults` rule gives a different required group one or more of its own options.

**An earlier default is never reconsidered,** so a group can be missing even though other defaults would
have filled every group. Say that `priority` defaults to `normal`, and then `status` to `open`, which
implies `low`. `normal` is taken first, so `status` is missing. Put the rule for `status` first instead.

Filling 20,000 groups whose defaults each imply two labels took about 0.1 seconds, and a million took 5
seconds. The implications of each default that's tried are followed separately, so 5,000 defaults that
each imply 5,000 labels took about 10 seconds.

## Resets
`rules.apply(saved, reset: ["priority"])` puts a required group back on its default. Each of its options
that was saved is taken out, under any name, along with whatever only those implied. The group is then
filled as above, or is `:missing` if no default fits.

- The default may be the label that was taken out. It's then there by default, and no longer chosen.
- Resets take effect with the removals, before the additions, so no group defends a label that's taken
  out, even if a choice that the edit displaces implied it. Nor is it reported as displaced.
- An option that the edit adds or implies needs no default.
- Resetting a group that's already on its default changes nothing, and repeats are ignored.
- The first name that isn't that of a required group with defaults is refused, as in "severity has no
  default". That ranks before every other refusal.

**A reset drops no choice outside its group.** If `outage` is saved and implies `high`, resetting
`priority` is refused with "high is still implied by outage". Remove `outage` in the same edit.

Resetting 20,000 groups took about as long as filling them, and a million took half as long again.

## Unusable labels
Labels *clash* if they, with all that they imply, include two rivals. `unusable` lists a label for one
of two causes, whatever the policies. You can match on an entry's `cause`, or print the entry, as in
"draft is unusable: it rules out every option of channel".

| Cause | Why no set can have the label |
|-|-|
| `:conflict(conflict)` | It clashes by itself. These come first, in the order of each label's first `:implies`. |
| `:rules_out(group)` | It doesn't, but it clashes with every option of this required group. These are in no set order. |

If a required group's options all clash by themselves, they're what needs mending, and that group puts
no other label on the list.

**Each required group is judged on its own,** so a label that isn't listed may still fit no set. Say
that a set needs `web` or `print`, and `colour` or `mono`. If `poster` excludes `web` and `mono`, and
`print` excludes `colour`, no set can have `poster`. It isn't listed, since that takes both groups.

`unusable` searches back from the labels of each group, and took under a second with a tree of a
million labels in groups. A required group of 50,000 options took 20 ms, and under 0.2 seconds when
50,000 labels ruled it out through one that they imply. A tree of 100,000 labels with twenty required
groups of ten options took 20 ms, and under 2 seconds when its top labels excluded most options (6
seconds if the tree was a single chain).

It's also quick when the options differ in other groups, as products do in brand, or postcodes in city.
It then divides the search by those groups. 50,000 products with four attributes took half a second with
100 offers, and about 5 seconds with 100,000. 40,000 postcodes in 20,000 cities, each with a landmark,
took under a second.

It's slow if a long search has to be made for each of many groups or options:
- A chain of 10,000 implications with a group at every level took 3 seconds. Twice the depth takes
  four times as long.
- Two labels that share 1,000 groups, and that 50,000 others imply, took 2 seconds.
- A large required group is slow if its options clash with many labels, each through a different group.
  With 5,000 options, each with its own rival, and 5,000 labels that imply all of those, it took 7
  seconds.
- So is one whose options each imply very many labels, if some label clashes with most of them. With
  5,000 options that each imply 5,000 labels, it took 3 seconds.
- Many required groups are slow if each has an option that implies very many labels, or that very many
  usable ones clash with. With 5,000 groups and 5,000 such labels, it took 14 seconds.

## What's proved
These hold for all rules and inputs, for calls that return. They rely on the claims of Stet's own
library. `stet prove --list-claims` prints them as they're written.

**Rules**
- Rules are refused exactly when they have one of the mistakes in `BadRule`, and for one that they have.
- The implications, groups and retired names in use are the ones that were declared. So are the
  defaults, in the same order.

**Unusable labels**
- `unusable` lists exactly the labels that clash by themselves, or with every option of a required group
  whose options don't all clash by themselves.
- A `:conflict` entry gives a conflict that choosing just that label causes. A `:rules_out` entry names
  such a group, and its label doesn't clash by itself.
- No label is listed twice, and no retired name is listed.
- A label that's in a set from `check` or `apply` is never listed under the same rules.

**Sets**
- A set from `check` or `apply` has all that its labels imply, no two rivals, a label from each
  required group, and no retired name.
- Each label is a choice or a default in use, or follows from one, so it disappears with its last
  support.
- A label's reason names exactly the other choices that imply it, the other defaults in use that do,
  and any group that took it as its default.
- A set has a name exactly when its `labels()` include the label that the name means. So a retired name
  and its replacement get the same answer.
- `check` keeps every choice, and refuses only choices whose set, with its defaults, would break a
  group's rule.
- Under the same rules, `check` accepts a set's `chosen()`, and gives an equal set.
- Two sets are `==` exactly when they have the same labels for the same reasons, in any order.

**Defaults**
- The defaults in use are exactly those that the steps under "Defaults" above take. specs/defaults.stet
  defines them.
- A default in use is never in `chosen()`.
- If a check, or an edit with no resets, is accepted without the default rules, it's accepted with them,
  with an equal set and the same choices displaced. One that's refused for anything but a missing group
  gets the same kind of refusal.

**Edits**
- `apply` accepts an edit exactly when it has none of these faults, and otherwise refuses it for the
  first that it has. specs/edits.stet defines them.
  1. A name to reset isn't that of a required group with defaults.
  2. A label is both added and removed.
  3. The additions, with their implications, include two rivals.
  4. A choice would still imply a removed label, or an option of a reset group. An option that the edit
     also adds, or that an addition implies, doesn't count.
  5. The choices, with their implications, would be left with two rivals, or a `:refuse` group turns
     away a label that the edit adds or implies. Such a group defends any label that's still chosen or
     implied by a choice after the removals and resets, even if another group displaces that choice.
     But it never defends a label that the edit removes, or an option of a group that it resets.
  6. A removed label would come with a default.
  7. A required group would be left empty, even after the defaults.
- After an accepted edit, what was added is chosen and what was removed is gone. Nothing else becomes
  chosen, and every other choice stays unless it's in a reset group or is reported as displaced.
- After an accepted reset, an option of the group is in `chosen()` exactly if the edit added it. A choice
  implies an option only if the edit adds that option, or a label that implies it. No option is reported
  as displaced.
- In a set that `check` accepts, resetting groups that are already on their defaults changes nothing. A
  group isn't on its default if its label is chosen or implied by a choice.
- The displaced choices are exactly those that the policies drop. Each is reported with a group whose
  policy drops it, and the rival that the edit brought in, which it can't stand with.
- If doing just what was asked leaves a valid set with no need of defaults, the edit displaces nothing,
  and can be refused only for fault 1, 2 or 4.
- While a `:refuse` group defends a label, no other group's policy lets an addition take its place. A
  default can take it, but only if all the choices behind that label are displaced.
- `renamed` has exactly the retired names that were saved, added or removed, each with what it means today.

**Refusals**
- `:no_default` names the first name that can't be reset.
- `:still_implied` names a label as in fault 4, and exactly the choices that would remain and imply it.
  There's at least one, and a choice that the same edit would displace isn't among them.
- `:comes_with_default` names a removed label, and exactly the groups whose default in use would be it
  or imply it. There's at least one.
- A conflict from `check`, `apply` or `unusable` names two different labels of its group, each with
  exactly the choices behind it. For an edit, NOTES.md says which choices count, and if the additions
  bring in just one of the two, that one is `second`.
- An edit's conflict never names a label that it removes or resets, unless its additions bring that in.
- `:missing` names a required group that would be empty, and exactly its labels.
- `:added_and_removed` names a label that's both.

None of the package's own lookups can panic.

## What's only tested
- The order of each list in a result, and that lists other than `unusable`'s have no repeats.
- That default rules change nothing in `unusable`'s list, nor in the details of an answer that isn't a
  missing group, such as which of several conflicts is reported.
- That the name in `:retired_in_cycle` is on the cycle. It's proved that its replacements never end.
- The wording of messages, and reading rules from JSON.
- That calls end, and are quick on 100,000 rules of a dozen shapes, apart from the slow cases above.
  `unusable` is also tried on those shapes with a required group of 50,000 options, and on catalogues
  and postcodes. Filling and resetting are tried on 50,000 groups, and sets on 500,000 retired names.

The tests are examples, and a comparison with a plain model on 2,000 random sets of rules, 2,000 more
with defaults (with and without resets), and 1,000 more for `unusable`. On 30 random catalogues,
`unusable` is also compared with checking each label beside every product.

Nothing is promised about which is reported of several faults of one kind, several mistakes in the
rules, several conflicts of one unusable label, several groups that one label rules out, or several
groups that displace one choice. The exception is `:no_default`, which names the first.
