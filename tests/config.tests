import json { Json }
import labelsets { Rule, Rules }

data Config is Json { rules: List<Rule> }

test "a program can read its rules from JSON" {
  text = `{"rules": [{"implies": ["a", "b"]}, {"at_most_one": ["g", ["b", "c"], "displace"]}]}`
  rules = Rules.new(json.decode<Config>(text).rules)
  expect rules.apply(["c"], add: ["a"]).set.labels() == ["a", "b"]
}

test "defaults can be read from JSON too" {
  text = `{"rules": [{"defaults": ["g", ["b"]]}, {"exactly_one": ["g", ["a", "b"], "refuse"]}]}`
  expect Rules.new(json.decode<Config>(text).rules).check([]).labels() == ["b"]
}
