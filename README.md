# saferules

A Stet package that derives the checks a client can run from rules that also mention private fields.
It substitutes the values that are already known, eliminates the private fields, and keeps whatever
the rules still imply. The client never sees a private value, and never rejects an entry that the
server could accept.

Add it to a project with `stet add PATH/TO/THIS/FOLDER forms/saferules`. demo/main.stet is a whole
program that uses it, which you can try with `stet run demo/main.stet`.

## An example

The server has these rules in loan.rules:

```
public amount: number
public term: [short, long]
known fee: number
private limit: number
private tier: [gold, silver]

rule minimum: amount >= 100
rule within: amount + fee <= limit
rule cap: if tier is gold then limit <= 5000 else limit <= 1000
rule long_loans: if term is long then tier is silver
```

```stet
import forms/saferules { ClientRules, Rules, Values }

const rules_text: Str = embed "loan.rules"

fn main() {
  rules = Rules.parse(rules_text)
  facts: Values = Map.of_pairs([("fee", "24.50"), ("limit", "2000"), ("tier", "gold")])
  sent = "{rules.split(facts).client}"
  Console.print(sent)

  entry: Values = Map.of_pairs([("amount", "3000"), ("term", "short")])
  Console.print("{ClientRules.parse(sent).check(entry).size}")  // 0, since some limit would allow it
  Console.print("{rules.check(entry, facts)}")  // ["within"]
}
```

This is all that's sent. Each rule names the original rules that it came from.

```
public amount: number
public term: [short, long]
from minimum: amount >= 100
from cap, within: amount <= 4975.5
from cap, long_loans, within: if term is long then amount <= 975.5
```

## Calls

| Call | What it returns |
|-|-|
| `Rules.parse(text)` | The full rules. It fails with a `ParseError`, which has a line and a column. |
| `rules.split(facts)` | `client`, the rules to send, and `server_checks`, the names of the rules that an entry could still break after passing those. |
| `"{client}"`, `ClientRules.parse(text)` | The client's rules as text, and back. They can also be part of a JSON message. |
| `client.rules()` | Each client rule's `text` and `sources`. |
| `client.check(entry)` | The client rules that an entry breaks. |
| `rules.check(entry, facts)` | The names of the original rules that it breaks. |

An entry has the public values, and the facts have the known and private ones. Both are maps of text,
and a number is written as in `12`, `-0.25` or `1/3`. A value that's missing or unreadable fails with
`BadEntry`, which you can show to the visitor, or with `BadFact`, which is only for your log.

**Always call `rules.check` on the server,** since a visitor can skip the client. Its answer does
depend on private values, so show no more of it than you mean to. Rule names, known values and the
numbers written in rules can all reach the client, so make a secret threshold a private field.

## The rule language

Declare each field above the rules that use it. Line breaks don't matter, and `#` starts a comment.

| To write | Example |
|-|-|
| A field that the visitor enters | `public amount: number` |
| One that the server has, and may reveal | `known city: [paris, "New York"]` |
| One that it mustn't reveal | `private tier: [gold, silver]` |
| A rule | `rule minimum: amount >= 100` |
| A category condition | `tier is gold`, `tier is not gold`, `tier in [gold, silver]`, `city not in [paris]` |
| A comparison, by `<`, `<=`, `=`, `!=`, `>=` or `>` | `0 < amount <= 2/3 * (limit - fee) + 0.5` |
| A combination | `not a`, `a and b`, `a or b`, `if a then b`, `if a then b else c`, `(a)`, `true`, `false` |

Numbers are exact fractions of any size. Comparisons are linear, so a field can't be multiplied or
divided by a field. Inside a quoted option, write `""` for a quote.

## What's proved

These are proved of the public calls, for all rules and values, whenever the calls return:
- The client never rejects an entry that the server accepts.
- If a client rule rejects an entry, then so does one of the original rules that it names.
- An entry that passes the client can only break the rules in `server_checks`.
- A split is the same whatever the private values are.

That the client's rules mention only public fields is **checked on every call**. If a bug broke that,
`split` would panic instead of returning them.

These are **only tested**, the first three on random rules against a separate model:
- The client rejects every entry that no private values could make acceptable.
- The text of a rule or a number is read as it was meant.
- The client's rules mean the same after they're written out and read back.
- No client rule is implied by the others, and `server_checks` lists no rule needlessly.
- A split finishes, and doesn't panic.

## Speed

Checking an entry only evaluates the rules. Splitting does the hard work, and depends only on the
known values, so keep the result if it's slow. These times are from bench/main.stet:

| Rules | Time to split |
|-|-|
| 250, with a private limit for each field | 0.06 s |
| 2,000 of the same | 4 s |
| A list of 250 private prices | 0.8 s |
| 20 bands of a private score, each limiting two fields | 0.03 s |
| 100 such bands | 6 s |
| 30 that each mention three public and three private numbers | 4 s |

Exact elimination takes exponential time at worst, and nothing here cuts it short. So don't split
rules from someone you don't trust without a CPU limit, and limit the size of an entry as you would
any request.
