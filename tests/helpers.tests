// What several files of tests share.

import labelsets { LabelSet, Rule, Rules, Unusable }

pub fn numbered(prefix: Str, count: Size) -> List<Text> {
  List.filled_by(count, n => "{prefix}{n}")
}

pub fn shown(set: LabelSet) -> List<Text> {
  set.reasons.map((label, reason) => "{label}: {reason}")
}

pub fn refusal_of(rules: Rules, chosen: [Text], add: [Text] = [], remove: [Text] = []) -> Text {
  _ = rules.apply(chosen, add, remove) catch refusal { return "{refusal}" }
  "accepted"
}

// Expects just these labels, each for ruling out the group. No order is promised among them.
pub fn expect_ruling_out(listed: [Unusable], group: Text, labels: [Text]) {
  expect listed.sorted_by(found => found.label)
    == labels.sorted().map(label => Unusable { label, cause: :rules_out(group) })
}

pub const usual_defaults: List<Rule> = [
  :defaults("priority", ["normal"]),
  :defaults("status", ["open"]),
  :defaults("audience", ["public", "staff"]),
]

// Rules for a tracker's tickets, whose three required groups have defaults.
pub fn tickets(more: [Rule] = [], defaults: [Rule] = usual_defaults) -> Rules {
  declared: List<Rule> = [
    :exactly_one("priority", ["low", "normal", "high"], :displace),
    :exactly_one("status", ["open", "closed"], :refuse),
    :exactly_one("audience", ["public", "staff", "legal"], :refuse),
    :implies("outage", "high"),
    :implies("open", "active"),
    :excludes("security", "public", :refuse),
  ]

  Rules.new(declared + defaults + more)
}
