// A split often has to compare a condition with a copy of itself. That mustn't take time for each
// combination of its alternatives, or these tests would never end.

import saferules { Rules, Values }

const count = 26

// Each alternative has fields of its own, so none can be dropped or merged with another.
fn long_list() -> Text {
  List.filled_by(count, i => "id{i} is yes and {["age{i} >= 0", "age{i} < 3"][i % 2]}").join(" or ")
}

const uses_of_list: List<Text> = [
  "LIST",
  "not LIST",
  "LIST and x <= p",
  "x > 7 or x < 2 and LIST",
  "if x < 5 then LIST",
  "if LIST then p <= 5",
  "if LIST then x <= p else x <= 9",
]

fn rules_with(list: Str, text: Str) -> Rules {
  fields = List.filled_by(count, i => "public id{i}: [yes, no] public age{i}: number").join(" ")
  Rules.parse("{fields} public x: number private p: number {text.replace("LIST", "({list})")}")
}

fn entry_with(x: Int, id: Str) -> Values {
  var entry: Values = Map.of_pairs([("x", "{x}")])
  for i in 0..count {
    entry["id{i}"] = if i == 0 { id } else { "no" }
    entry["age{i}"] = "1"
  }

  entry
}

test "a long list of alternatives is split like a single test, wherever it's used" {
  set_time_limit(120s)
  first = each(0..uses_of_list.size)
  text = "rule a: {uses_of_list[first]} rule b: {each(uses_of_list[first..])}"
  long = rules_with(long_list(), text).split(Values())
  short = rules_with("id0 is yes", text).split(Values())
  expect long.server_checks == short.server_checks
  for x in 0..=10 {
    for entry in [entry_with(x, "yes"), entry_with(x, "no")] {
      expect long.client.check(entry).is_empty() == short.client.check(entry).is_empty()
    }
  }
}

test "a rule with many alternatives is split without trying every combination of them" {
  fields = List.filled_by(40, i => "public id{i}: [yes, no] public valid{i}: [yes, no]").join(" ")
  papers = List.filled_by(40, i => "id{i} is yes and valid{i} is yes").join(" or ")
  split = Rules.parse("{fields} rule papers: {papers}").split(Values())
  expect split.client.rules().map(each => each.sources) == [["papers"]]
  expect split.server_checks == []
}
