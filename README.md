# saferules

A server's rules for a form often mention facts that the visitor mustn't see, such as a credit limit.
This Stet package *splits* those rules: it works out what they still imply without the private fields,
and gives you that as rules that a client can run. The client never sees a private value, and never
rejects an entry that the server could accept. It can also guide a visitor who is filling in the form.

## An example

Add the package to a project with `stet add PATH/TO/THIS/FOLDER forms/saferules`. Then copy these
rules, which are demo/loan.rules, into the same folder as the program below. The visitor enters the
`public` fields. The server has the others, and may reveal those that are `known`.

```
public amount: number
public term: [short, long]
known fee: number
private limit: number
private tier: [gold, silver]

rule minimum: amount >= 100
  message "{amount} is too little. The least is 100."
rule within: amount + fee <= limit
  message "With the fee of {fee}, {amount} is more than we can lend."
rule cap: if tier is gold then limit <= 5000 else limit <= 1000
rule long_loans: if term is long then tier is silver
  message "A {term} term lowers what you can borrow."
```

```stet
import forms/saferules { ClientRules, Rules, Values, recommended_limit }

const rules_text: Str = embed "loan.rules"

fn main() {
  // The server splits its rules, and sends the client's as text.
  rules = Rules.parse(rules_text)
  facts: Values = Map.of_pairs([("fee", "24.50"), ("limit", "2000"), ("tier", "gold")])
  sent = "{rules.split(facts, recommended_limit).client}"
  Console.print(sent)

  // The client checks an entry, with nothing but that text.
  entry: Values = Map.of_pairs([("amount", "3000"), ("term", "short")])
  Console.print("The client finds {ClientRules.parse(sent).check(entry).size} broken rules.")

  // The server checks it again, with the private values.
  Console.print("The server finds {rules.check(entry, facts)}.")
  for message in rules.messages(entry, facts) { Console.print(message) }
}
```

This is what it prints. Each client rule names the original rules that it came from. The client
accepts 3000 because some credit limit would allow it, but this visitor's doesn't.

```
public amount: number
public term: [short, long]
from minimum: amount >= 100
from cap, within: amount <= 4975.5
from cap, long_loans, within: if term is long then amount <= 975.5
message minimum: "{amount} is too little. The least is 100."
message within: "With the fee of 24.5, {amount} is more than we can lend."
message long_loans: "A {term} term lowers what you can borrow."

The client finds 0 broken rules.
The server finds ["within"].
With the fee of 24.5, 3000 is more than we can lend.
```

For a longer example, run `stet run demo/main.stet` in this folder.

## Warnings

- **Always call `rules.check` on the server,** since a visitor can skip the client. Its answer and the
  server's messages do depend on private values, so show no more of them than you mean to.
- **Only private fields are secret.** Rule names, messages, known values and the numbers written in
  rules can all reach the client, so make a secret threshold a private field.
- **See that the client's text arrives whole,** as it does inside JSON. Nothing marks its end, and if
  it were cut off at `amount <= 49`, it would turn good entries away.
- **Give a split or guidance a limit if anyone is waiting,** since some small rules take exponential time.
- **Limit CPU and memory for rules that you don't trust, and limit the size of an entry.**
- **Escape messages before you put them in HTML,** since they're plain text.

## What's proved, and what's only tested

The proofs cover all rules and limits, but they share three gaps:
- They start from the rules and values as they were read. Reading is only tested, and that includes
  which fields are private, and that adding a message doesn't change how its rule is read.
- They're about calls that return. That a call finishes, and doesn't panic, is only tested.
- They'd let any split or guidance that has a limit be cut short. One without a limit is proved to be
  *complete*, and otherwise `is_complete` says whether it is.

These are **proved of splits and checks,** for values that can be read. The first three also cover a
client that read its rules from a split's text.
- The client never rejects an entry that the server accepts. If a client rule rejects an entry, then
  so does one of the original rules that it names.
- The client accepts an entry only if it meets each rule that mentions no private field. If the split
  is complete, it accepts one only if some private values would meet all of the rules.
- An entry that passes the client can only break the rules in the split's `server_checks`.
- Each of those mentions a private field. If the split is complete, each can be broken by an entry
  that passes the client, for some private values.
- A split, with its messages, is the same whatever the private values are.
- A client rule names only original rules, though it may not need them all. They're linked by shared
  private fields, directly or through other rules, unless the client's only rule is `false`.
- `rules.check` names just the broken rules, with the public values from the entry and the others from
  the facts alone. `client.check` lists the sources of just the client rules that are broken.
- Both checks fail just when a value can't be read, and then name such a field: a public one in a
  `BadEntry`, and a known or private one in a `BadFact`.

These are **proved of guidance,** which is given a *draft*, or an entry that may have blanks.
- If an entry passes the client's rules, or the server accepts it, no draft made from its values is a
  dead end, and each of its values is among that field's choices. Every field is in `choices`.
- A draft is called a dead end only if no values for its blanks pass the client's rules. If guidance
  is complete, every such draft is, and any other can still be finished after any one choice is taken.

These are **proved of messages.**
- A split's client has no message for a rule that mentions a private field and no public one.
- Rules that differ only in their messages get checks, splits and guidance that differ only in messages.
- The server's messages show nothing of the private values but which rules are broken.
- Sending a split as text doesn't change the messages for a given client rule and entry or draft.
- `rules.messages` fails just when a value can't be read.

These are **checked on every call** that relies on them, which panics if a bug has broken one.
- The client's rules and messages mention only public fields.
- A split's text reads back as rules that have the same sources and messages, and reject the same
  entries. This carries the proofs over to the text, but only for the same version of this package.
- The arithmetic that shows a conflict is right, and each end of a range reads back as the same number.

Everything else is **only tested,** much of it by comparing random rules with a separate model.
- A complete split has no client rule that the others imply. The rule `false` doesn't mix unrelated
  rules, and a rule that comes from one row of a price list names no other row.
- The right messages are sent, given and refused, with the right words and in the right order.
  `rules.messages` gives the same failure as `rules.check`, and a client rule's `text` describes it.
- Guidance lists the right fields and mistakes. Its choices are exact even at a dead end, and are
  ordered, joined and written as NOTES.md says.
- Guidance and the rules that are reported are the same after sending, and JSON changes nothing.
- A limit keeps time and text small, and easy rules are complete under the recommended one. Hard rules
  cost others no more than "Limits" says below. Memory was only measured by hand.

## Reference

NOTES.md has the rules that must always hold, and the finer points that aren't here.

### The rule language

Declare each field above the rules that use it. Line breaks don't matter, and `#` starts a comment.

| To write | Example |
|-|-|
| A field | `public amount: number`, `known city: [paris, "New York"]`, `private tier: [gold, silver]` |
| A rule, with an optional message | `rule minimum: amount >= 100 message "{amount} is too little."` |
| A category condition | `tier is gold`, `tier is not gold`, `tier in [gold, silver]`, `city not in [paris]` |
| A comparison, by `<`, `<=`, `=`, `!=`, `>=` or `>` | `0 < amount <= 2/3 * (limit - fee) + 0.5` |
| A combination | `not a`, `a and b`, `a or b`, `if a then b`, `if a then b else c`, `(a)`, `true`, `false` |

Numbers are exact fractions of any size. A field can't be multiplied or divided by a field. Inside
quotes, `""` stands for a quote. In a message, `{name}` stands for the value of a public or known field,
and `{{` and `}}` for braces. Any other brace or name is an error, including that of a private field.

### Calls

| Call | What it returns |
|-|-|
| `Rules.parse(text)` | The full rules. It fails with a `ParseError`, which has a line and a column. |
| `rules.split(facts, limit)` | The `client` rules, the `server_checks` that an entry could still break after passing those, and `is_complete`. The limit is optional. |
| `rules.check(entry, facts)` | The names of the rules that an entry breaks. |
| `rules.messages(entry, facts)` | The messages of those rules, in the order that the rules were written. |
| `"{client}"`, `ClientRules.parse(text)` | The client's rules as text, and back. They can also be part of a JSON message. |
| `client.rules()` | Each client rule's `text` and `sources`, with no `messages`. |
| `client.check(entry)` | The client rules that an entry breaks, each with its sources' `messages`. |
| `client.guide(draft, limit)` | A `Guidance`. It never fails, and the limit is optional. |

An entry has the public values, and the facts have the known and private ones. Both are maps of text,
and a number is written as in `12`, `-0.25` or `1/3`. A value that's missing or unreadable fails with
`BadEntry`, which you can show to the visitor, or with `BadFact`, which is only for your log.

### Messages on the client

- **The client can show the message of a rule that isn't broken,** since it only knows that some rules
  can't all be met. That goes for a rule with both public and private fields, for the sources of `false`,
  and for mistakes that guidance reports together. So word those messages as advice.
- A message that lacks a value is left out, so having no messages doesn't mean that an entry passes.
- A public rule that others imply may be dropped with its message, so give those others messages too.

### Guidance

| In a `Guidance` | What it has |
|-|-|
| `blank` | The fields that are missing, empty or only spaces, unless that text is one of their options. |
| `unreadable` | A `BadEntry` for each other field that can't be read. Those are then treated as blank. |
| `is_dead_end` | Whether no way of filling the blanks passes the client's rules. |
| `mistakes` | The client rules to blame, each with its `text`, `sources`, `messages` and filled `fields`. |
| `choices` | For every field, blank or filled, the `:options` or `:ranges` that the other values leave it. Each end of a range is `:included`, `:excluded` or `:absent`. |
| `is_complete` | False if the limit cut it short. |

On the loan above, an `amount` of 3000 with a long `term` is a dead end, and the choices show both ways
out. For `term` they're `:options(["short"])`, and for `amount` they're
`:ranges([Range { low: :included("100"), high: :included("975.5") }])`.

### Limits

A limit is a whole number of steps, from 0 up. They're counted and not timed, so a result is always the
same. `recommended_limit` is 5,000,000, which takes about 0.1 s to use up in a native build.

A split that's cut short is used like any other. But its client may accept an entry that no private
values could save, or have a rule that its others imply, and a server check may be needless. Each set
of rules that share private fields gets the whole limit, as does the final tidying, so ten hard sets
take ten times as long as one. A set that's cut short may send only its parts with no private field.

Guidance that's cut short may offer too many choices, miss a dead end or a rule, or report a rule that
could be spared. Even with a limit of 0, it lists the blank and unreadable fields, reports each broken
rule that has no blank field, and keeps each field to the rules that mention no other. A hard set of
rules costs no smaller set its exact answers.

The recommended limit splits 250 rules with separate private limits, or 20 bands of a private score. It
cuts short 2,000 such rules, 100 such bands, or a list of 250 private prices. It cuts choices short at
about 45 blank numbers in one sum or chain, 70 bands, six all-or-nothing amounts in a total, or a value
with thousands of digits. Dependent lists reach about 170 countries of 60 cities with a rule for each
country, 130 if the rules go from the cities to the country, or 900 cities with a rule for each.

Without a limit, these are known to be slow to split. A split depends only on the known values, so you
can keep the result.
- A total has many private amounts that each depend on a public choice. Its client rules are huge too.
- A dozen or more rules mix `or` or `if` with several private numbers.
- A list of 20 or more alternatives comes up again in other words, or decides a private category.

No limit cuts short reading and writing rules, or setting out a table, which can take time that grows
with the square of their length. An `else if` table of 2,000 rows splits in up to about a second, and
guidance on thousands of rules can take seconds. Guidance is about ten times slower in a page's script.
Nor are checks and messages limited, and they take seconds for an entry with 1 MB of digits.

## Working on the package

saferules.stet has the public calls, and src/derive.stet gives the steps of a split. proved.stet and
proofs/ have the promises that span several calls. Check a change with `stet prove --thorough` and
`stet test --thorough --scripts`, and time it with bench/main.stet.

| Where | What's tested there |
|-|-|
| saferules.tests | The basics of checking, splitting and sending. |
| tests/ | The public calls, with a file for each subject. Shared helpers and rules are in tests/support/. |
| test/ | Speed and stack depth. These are scripts, which `--scripts` builds and runs on the real clock. |
| src/ | Each module's own functions, beside it. The slow model is src/model.tests and src/model_search.tests. |
