// Short ways to write the text of rules, and the values of an entry, a draft or the facts.

import saferules { Values }

// Joins the items that are numbered from 1 to the count.
pub fn series(count: Size, separator: Str, item: fn(Int) -> Text) -> Text {
  List.filled_by(count, i => item(i + 1)).join(separator)
}

// Lists options, as in "[c1, c2, c3]".
pub fn options(prefix: Str, first: Int, count: Size) -> Text {
  "[{List.filled_by(count, i => "{prefix}{first + i}").join(", ")}]"
}

// Reads "a=1,b=2".
pub fn values_of(text: Str) -> Values {
  var all = Values()
  for pair in text.split(',') {
    if pair.cut('=') is (name, some(value)) { all[name] = value }
  }

  all
}

// Gives a value to each of the fields prefix1, prefix2 and so on.
pub fn numbered_values(prefix: Str, count: Size, value: Str) -> Values {
  Map.of_pairs(List.filled_by(count, i => ("{prefix}{i + 1}", "{value}")))
}

pub fn with_values(take values: Values, more: Values) -> Values {
  for name, value in more { values[name] = value }
  values
}
