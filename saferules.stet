// Derives the checks that a client can run from rules that also mention private fields.

pub module

import scan
import ./src/parser { parse_rules }
import ./src/point { Fields }
import ./src/rule { Rule }
import ./src/values { read_point }

// Each field's value, by the field's name. A number is written as in "12", "-0.25" or "1/3".
pub type Values = values.Values

// The rules' text has a mistake, at this line and column.
pub type ParseError = scan.ParseError

// One of the visitor's values can't be read. It's safe to show them this.
pub type BadEntry = values.BadEntry

// One of the server's values can't be read. This may name a private field, so only log it.
pub type BadFact = values.BadFact

// Why a value can't be read.
pub type Problem = values.Problem

// The full rules, which stay on the server.
pub type Rules { fields: Fields, rules: List<Rule> }

// Reads fields and rules, in the language that README.md describes.
pub fn Rules.parse(text: Str) -> Rules fails ParseError {
  (fields, rules) = parse_rules(text)
  Rules { fields, rules }
}

// Returns the names of the rules that an entry breaks, so an empty list accepts it. `entry` has the
// public fields, and `facts` the known and private ones. Any other value in either is ignored.
pub fn Rules.check(self, entry: Values, facts: Values) -> List<Text> fails BadEntry | BadFact {
  at = read_point(@fields, entry, facts) catch e {
    if e.field.visibility == :public { fail e.in_entry() }
    fail e.in_facts()
  }

  @rules.filter(each => not each.condition.accepts(at)).map(each => each.name)
}
