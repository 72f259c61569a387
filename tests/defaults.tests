import labelsets { Rule, Rules }

const usual_defaults: List<Rule> = [
  :defaults("priority", ["normal"]),
  :defaults("status", ["open"]),
  :defaults("audience", ["public", "staff"]),
]

fn tickets(more: [Rule] = [], defaults: [Rule] = usual_defaults) -> Rules {
  declared: List<Rule> = [
    :exactly_one("priority", ["low", "normal", "high"], :displace),
    :exactly_one("status", ["open", "closed"], :refuse),
    :exactly_one("audience", ["public", "staff", "legal"], :refuse),
    :implies("outage", "high"),
    :implies("open", "active"),
    :excludes("security", "public", :refuse),
  ]

  Rules.new(declared + defaults + more)
}

test "only a required group can have defaults" {
  expect tickets([:defaults("severity", ["low"])]) fails :no_required_group("severity")
  expect tickets([:defaults("security/public", ["public"])]) fails :no_required_group(
    "security/public"
  )
  expect tickets([
    :at_most_one("kind", ["bug"], :refuse),
    :defaults("kind", ["bug"]),
  ]) fails :no_required_group("kind")
}

test "a group has one list of defaults, made of its own options" {
  expect tickets(defaults: [:defaults("status", [])]) fails :no_defaults("status")
  expect tickets(defaults: [:defaults("priority", ["closed"])]) fails :not_an_option(
    "priority",
    "closed",
  )
  expect tickets(
    [:retired("done", "closed")],
    [:defaults("priority", ["low", "done"])],
  ) fails :not_an_option("priority", "closed")
  expect tickets([:defaults("status", ["open"])]) fails :defaults_twice("status")
}
