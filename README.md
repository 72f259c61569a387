# labelsets
This Stet package checks and edits sets of labels, such as the tags on a ticket or a photo. You
declare which labels imply others, which exclude each other and which names are retired. The package
keeps each set consistent with those rules, and remembers which labels were chosen and which merely
follow.

Add it to your program with `stet add PATH/TO/THIS/FOLDER local/labelsets`.

## Checking and editing a set
A label that a user picks is a *choice*, and a set has its choices and all that they imply. `check`
makes a set from some choices, and `apply` makes one from some choices and an edit. Each either
accepts the whole request, or fails with a refusal that says why.

```stet
import local/labelsets { Rules }

fn main() {
  rules = Rules.new([
    :implies("outage", "high"),
    :exactly_one("priority", ["low", "high"], :displace),
    :retired("downtime", "outage"),
  ])

  var saved = rules.check(["low"]).chosen()

  outcome = rules.apply(saved, add: ["downtime"])
  for label, reason in outcome.set.reasons { Console.print("{label}: {reason}") }
  for lost in outcome.displaced { Console.print("{lost.by} displaced {lost.label}") }
  saved = outcome.set.chosen()

  _ = rules.apply(saved, remove: ["high"]) catch refusal { Console.print("refused: {refusal}") }
}
```
```text
outage: chosen
high: implied by outage
high displaced low
refused: high is still implied by outage
```

**Save `set.chosen()`, and pass that to the next edit.** `set.labels()` is for showing and searching.
If you passed it back, every implied label and default would become a choice. If saved choices fail
`check` after the rules change, `apply` can still mend them. demo/main.stet is a longer example.

## Rules
A label is any text, and is compared exactly. It needn't be declared, so a typo is accepted too.

A *group* is a list of labels of which a set may have only one, and two labels of the same group are
*rivals*. A *required* group is one that can't be left empty, and its labels are its *options*.

| Rule | Meaning |
|-|-|
| `:implies(a, b)` | A set that has `a` has `b`. Implications may form chains and cycles. |
| `:excludes(a, b, policy)` | No set has both. This is a group of two, named `a/b`. |
| `:at_most_one(group, labels, policy)` | No set has two of these. A label may be in several groups. |
| `:exactly_one(group, labels, policy)` | This is a required group. Every set has just one of these, whether it's chosen, implied or a default. |
| `:defaults(group, labels)` | If this required group would be empty, it takes the first of these that fits. See "Defaults". |
| `:retired(name, replacement)` | The name means its replacement in choices, edits and other rules. |

To keep rules in a file, put a `List<Rule>` in a record of yours that `is Json`, as tests/config.tests
does.

The label that a set's choices already give a group is that group's *holder*. When an edit adds or
implies a rival of the holder, the group's policy decides what happens. A choice that it drops is
*displaced*. Two rivals that arrive in the same edit are refused under every policy.

| Policy | What happens |
|-|-|
| `:refuse` | The group *defends* its holder. The edit is refused, unless it removes or resets the holder, or every choice that gives it. This wins over other groups' policies. |
| `:displace` | The holder is dropped. If a choice that stays still implies it, the edit is refused. |
| `:cascade` | The holder is dropped, along with every choice that implies it. |

## Calls
| Call | What it does |
|-|-|
| `Rules.new(declared)` | It prepares rules for use on any number of sets. It fails with a `BadRule` if they have a mistake, such as a cycle of retired names. |
| `rules.check(chosen)` | It returns the `LabelSet` that these choices make, and displaces nothing. |
| `rules.apply(chosen, add: […], remove: […], reset: […])` | It returns an `Outcome`, which has the new `set`, the choices that were `displaced`, and the names that were `renamed`. |
| `rules.unusable()` | It lists the labels that their own implications rule out. See "Unusable labels". |
| `rules.current_name(name)` | It returns the label that a name means today. |
| `set.has(label)` | It says whether the set has a label. A retired name means its replacement, under the rules that made the set. |
| `set.labels()`, `set.chosen()` | These list all of the set's labels, or just its choices, by their current names. |
| `set.reasons` | It maps each label's current name to its `Reason`. That has `is_chosen`, the choices that the label is `implied_by`, any group that it's the `default_for`, and the other defaults in use that it's `implied_by_defaults`. |
| `set == other` | It says whether two sets have the same labels for the same reasons, in any order. |

`check` and `apply` fail with a `Refusal`, which you can print or match on.

| Refusal | Why |
|-|-|
| `:still_implied(label, by)` | The choices in `by` imply a label that was removed, or whose group was reset. |
| `:conflict(conflict)` | Two rivals would be together. The conflict has the `group`, and the label and reason of the `first` and `second`. |
| `:comes_with_default(label, groups)` | No choice implies a label that was removed, but the defaults of these groups would bring it. |
| `:missing(group, options)` | A required group would have no label. |
| `:added_and_removed(label)` | The edit contradicts itself. |
| `:no_default(group)` | This name can't be reset, since no required group with defaults has it. |

## Defaults
A default fills a required group that the choices leave empty.

```stet
import local/labelsets { Rules }

fn main() {
  rules = Rules.new([
    :exactly_one("status", ["open", "closed"], :refuse),
    :defaults("status", ["open"]),
    :implies("open", "active"),
  ])

  for label, reason in rules.check(["bug"]).reasons { Console.print("{label}: {reason}") }
}
```
```text
bug: chosen
open: default for status
active: implied by default open
```

`check` and `apply` first settle the choices and what they imply. Then they take each group with
defaults once, in the order of the `:defaults` rules. A group that has a label by then is left alone.
Any other takes its first default that *fits*, which means that the default and all that it implies
can join the set so far without making two rivals. A required group that's still empty at the end is
refused as `:missing`.

- A default in use isn't chosen, so it isn't saved. Adding it makes it chosen.
- Policies look only at choices. A default that no longer fits gives way, even in a group that refuses.
  It isn't reported as displaced, and it returns when there's room.
- Removing a label that a default would bring is refused, even if the set didn't have it before. The
  message is like "active comes with the default for status". To be rid of the label, add another of the
  group's options.
- Each `:defaults` rule must give a different required group one or more of its own options. Otherwise
  the rules are refused with `:no_required_group`, `:no_defaults`, `:not_an_option` or `:defaults_twice`.

**An earlier default is never reconsidered,** so a group can be missing even though other defaults would
have filled every group. Say that `priority` defaults to `normal`, and then `status` to `open`, which
implies `low`. `normal` is taken first, so `status` is missing. Put the rule for `status` first instead.

## Resets
`rules.apply(saved, reset: ["priority"])` puts a required group back on its default. Each of its options
that was saved is taken out, under any name, along with whatever only those implied. The group is then
filled as above, or is `:missing` if no default fits.

- The default may be the label that was taken out. It's then there by default, and no longer chosen.
- Resets take effect with the removals, before the additions. No group defends a label that's taken
  out, even if a choice that the edit displaces implied it. Nor is it reported as displaced.
- A group needs no default if the edit adds or implies one of its options.
- Resetting a group that's already on its default changes nothing, and repeats are ignored.
- The first name that isn't that of a required group with defaults is refused, as in "severity has no
  default". That ranks before every other refusal.

**A reset drops no choice outside its group.** If `outage` is saved and implies `high`, resetting
`priority` is refused with "high is still implied by outage". That's so even if `high` is the default.
Remove `outage` in the same edit.

## Unusable labels
Labels *clash* if they, with all that they imply, include two rivals. `unusable` lists a label for one
of two causes, whatever the policies. Each entry is an `Unusable`, with a `label` and a `cause`. You can
match on the cause, or print the entry, as in "draft is unusable: it rules out every option of channel".

| Cause | Why no set can have the label |
|-|-|
| `:conflict(conflict)` | It clashes by itself. These come first, in the order of each label's first `:implies`. |
| `:rules_out(group)` | It doesn't, but it clashes with every option of this required group. These are in no set order. |

If a required group's options all clash by themselves, they're what needs mending, and that group puts
no other label on the list.

**Each required group is judged on its own,** so a label that isn't listed may still fit no set. Say
that a set needs `web` or `print`, and `colour` or `mono`. If `poster` excludes `web` and `mono`, and
`print` excludes `colour`, no set can have `poster`. It isn't listed, since that takes both groups.

## Speed and limits
An edit took about 8 µs in a tree of a million labels, and filling 20,000 groups took 0.1 seconds.
`unusable` took under a second on that tree, and on 50,000 products with four attributes and 100 offers.
With 100,000 offers it took about 5 seconds. These shapes are the slow ones.

| Call | It's slow when | For example |
|-|-|-|
| `check`, `apply` | Many choices or defaults each imply many labels, since each is followed separately. | 5,000 defaults that each imply 5,000 labels took 10 s. |
| `check`, `apply` | A label of the set is in many groups, or very many groups are filled. | A label with 5,000 rivals made an edit take 70 µs. Filling a million groups took 5 s, and resetting them took half as long again. |
| `unusable` | A long chain of implications has a group at every level. | A chain of 10,000 took 3 s, and twice the depth takes four times as long. |
| `unusable` | Labels that many others imply share many groups. | Two that share 1,000 groups, and that 50,000 others imply, took 2 s. |
| `unusable` | Labels that many others imply exclude most options of the required groups. | With twenty groups of ten, a tree of 100,000 labels took under 2 s, and a chain took 6 s. |
| `unusable` | A large required group's options clash with many labels, each through a different group. | 5,000 options with a rival each, and 5,000 labels that imply all of those, took 7 s. |
| `unusable` | Its options each imply very many labels, and some label clashes with most of them. | 5,000 options that each imply 5,000 labels took 3 s. |
| `unusable` | Many required groups each have an option that implies very many labels, or that very many usable ones clash with. | 5,000 groups and 5,000 such labels took 14 s. |

**Rules that retire a name can't be a `const`,** though rules that retire none can. Sets share their
rules' retired names, so that a set costs the same however many there are, and Stet can't keep a shared
value in a constant. Keep the `List<Rule>` in the constant, and call `Rules.new` when the program starts.
Four cores that did nothing but make sets from one such `Rules` lost about 0.4 µs a call to the sharing.
A `Rules.new` for each core avoids that.

**`stet add` says that the package has one unproved guard that could panic.** It's Stet's check for
running out of stack, where `unusable` divides a long search and calls itself on the parts, in
unusable/dividing.stet. That recursion is at most 64 calls deep whatever the rules, so it could only
panic if the caller had almost no stack left.

## What's proved
The statements below are proved for all rules and inputs, for calls that return. They rely on the claims
of Stet's own library. `stet prove --list-claims` prints the claims as they're written.

**Rules**
- Rules are refused exactly when they have one of the mistakes in `BadRule`, and for one that they have.
- The implications, groups and retired names in use are the ones that were declared. So are the
  defaults, in the same order.

**Unusable labels**
- `unusable` lists exactly the labels that clash by themselves, or with every option of a required group
  whose options don't all clash by themselves.
- A `:conflict` entry gives a conflict that choosing just that label causes. A `:rules_out` entry names
  such a group, and its label doesn't clash by itself.
- No label is listed twice, and no retired name is listed.
- A label that's in a set from `check` or `apply` is never listed under the same rules.

**Sets**
- A set from `check` or `apply` has all that its labels imply, no two rivals, a label from each
  required group, and no retired name.
- Each label is a choice or a default in use, or follows from one, so it disappears with its last
  support.
- A label's reason names exactly the other choices that imply it, the other defaults in use that do,
  and any group that took it as its default.
- A set has a name exactly when its `labels()` include the label that the name means. So a retired name
  and its replacement get the same answer.
- `check` keeps every choice, and refuses only choices whose set, with its defaults, would break a
  group's rule.
- Under the same rules, `check` accepts a set's `chosen()`, and gives an equal set.
- Two sets are `==` exactly when they have the same labels for the same reasons, in any order.

**Defaults**
- The defaults in use are exactly those that the steps under "Defaults" above take. specs/defaults.stet
  defines them.
- A default in use is never in `chosen()`.
- If a check, or an edit with no resets, is accepted without the default rules, it's accepted with them,
  with an equal set and the same choices displaced. One that's refused for anything but a missing group
  gets the same kind of refusal.

**Edits**
- `apply` accepts an edit exactly when it has none of these faults, and otherwise refuses it for the
  first that it has. specs/edits.stet defines them.
  1. A name to reset isn't that of a required group with defaults.
  2. A label is both added and removed.
  3. The additions, with their implications, include two rivals.
  4. A choice would still imply a removed label, or an option of a reset group. An option that the edit
     also adds, or that an addition implies, doesn't count.
  5. The choices, with their implications, would be left with two rivals, or a `:refuse` group turns
     away a label that the edit adds or implies. Such a group defends any label that's still chosen or
     implied by a choice after the removals and resets, even if another group displaces that choice.
     But it never defends a label that the edit removes, or an option of a group that it resets.
  6. A removed label would come with a default.
  7. A required group would be left empty, even after the defaults.
- After an accepted edit, what was added is chosen and what was removed is gone. Nothing else becomes
  chosen, and every other choice stays unless it's in a reset group or is reported as displaced.
- After an accepted reset, an option of the group is in `chosen()` exactly if the edit added it. A choice
  implies an option only if the edit adds that option, or a label that implies it. No option is reported
  as displaced.
- In a set that `check` accepts, resetting groups that are already on their defaults changes nothing. A
  group isn't on its default if its label is chosen or implied by a choice.
- The displaced choices are exactly those that the policies drop. Each is reported with a group whose
  policy drops it, and the rival that the edit brought in, which it can't stand with.
- If doing just what was asked leaves a valid set with no need of defaults, the edit displaces nothing,
  and can be refused only for fault 1, 2 or 4.
- While a `:refuse` group defends a label, no other group's policy lets an addition take its place. A
  default can take it, but only if all the choices behind that label are displaced.
- `renamed` has exactly the retired names that were saved, added or removed, each with what it means today.

**Refusals**
- `:no_default` names the first name that can't be reset.
- `:still_implied` names a label as in fault 4, and exactly the choices that would remain and imply it.
  There's at least one, and a choice that the same edit would displace isn't among them.
- `:comes_with_default` names a removed label, and exactly the groups whose default in use would be it
  or imply it. There's at least one.
- A conflict from `check`, `apply` or `unusable` names two different labels of its group, each with
  exactly the choices behind it. For an edit, NOTES.md says which choices count, and if the additions
  bring in just one of the two, that one is `second`.
- An edit's conflict never names a label that it removes or resets, unless its additions bring that in.
- `:missing` names a required group that would be empty, and exactly its labels.
- `:added_and_removed` names a label that's both.

None of the package's own lookups can panic.

## What's only tested
- The order of each list in a result is only tested. So is the absence of repeats, in every list but
  `unusable`'s.
- Only tests show that default rules change nothing in `unusable`'s list, nor in the details of an answer
  that isn't a missing group, such as which of several conflicts is reported.
- Only tests show that the name in `:retired_in_cycle` is on the cycle. It's proved that its replacements
  never end.
- The wording of messages is only tested, and so is reading rules from JSON.
- Only tests show that calls end, and are quick apart from the slow shapes above. They try 100,000 rules
  of a dozen shapes, and `unusable` on those shapes with a required group of 50,000 options, and on
  catalogues and postcodes. They also fill and reset 50,000 groups, and make sets under 500,000 retired
  names.

The tests are examples, and a comparison with a plain model on 2,000 random sets of rules, 2,000 more
with defaults (with and without resets), and 1,000 more for `unusable`. On 30 random catalogues,
`unusable` is also compared with checking each label beside every product.

Nothing is promised about which is reported of several faults of one kind, several mistakes in the
rules, several conflicts of one unusable label, several groups that one label rules out, or several
groups that displace one choice. The exception is `:no_default`, which names the first.
