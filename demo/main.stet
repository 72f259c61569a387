// Follows one ticket's labels through some edits, and then looks for mistakes in the rules.

import labelsets { Rules }

fn ticket_rules() -> Rules {
  Rules.new([
    :implies("outage", "bug"),
    :implies("outage", "high"),
    :implies("bug", "needs-test"),
    :implies("minor-outage", "outage"),
    :implies("minor-outage", "low"),
    :exactly_one("priority", ["low", "normal", "high"], :displace),
    :at_most_one("kind", ["bug", "feature"], :cascade),
    :excludes("security", "public", :refuse),
    :retired("vuln", "security"),
  ])
}

// `saved` stands for the ticket's row in a database, which keeps only the chosen labels.
fn submit(rules: Rules, edit saved: List<Text>, add: [Text] = [], remove: [Text] = []) {
  Console.print((add.map(name => "+{name}") + remove.map(name => "-{name}")).join(" "))
  outcome = rules.apply(saved, add, remove) catch refusal {
    Console.print("  refused: {refusal}")
    return
  }

  saved = outcome.set.chosen()
  for retired in outcome.renamed {
    Console.print("  ({retired.name} is now {retired.replacement})")
  }

  for lost in outcome.displaced { Console.print("  ({lost.by} displaced {lost.label})") }
  for label, reason in outcome.set.reasons { Console.print("  {label}: {reason}") }
}

fn main() {
  rules = ticket_rules()
  var saved: List<Text> = ["normal"]
  submit(rules, edit saved, add: ["outage", "vuln"])
  submit(rules, edit saved, remove: ["needs-test"])
  submit(rules, edit saved, add: ["low"])
  submit(rules, edit saved, add: ["public"])
  submit(rules, edit saved, remove: ["outage"])
  submit(rules, edit saved, add: ["feature", "low"])

  for found in rules.unusable() { Console.print("{found}") }
}
