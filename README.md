# saferules

A Stet package that derives the checks a client can run from rules that also mention private fields.
It substitutes the values that are already known, eliminates the private fields, and keeps whatever
the rules still imply. The client never sees a private value, and never rejects an entry that the
server could accept. The same rules can guide a visitor while they fill in the form, and tell
them what's wrong in your own words.

Add it to a project with `stet add PATH/TO/THIS/FOLDER forms/saferules`. demo/main.stet is a whole
program that uses it, which you can try with `stet run demo/main.stet`.

## An example

The server has these rules in loan.rules:

```
public amount: number
public term: [short, long]
known fee: number
private limit: number
private tier: [gold, silver]

rule minimum: amount >= 100
  message "{amount} is too little. The least is 100."
rule within: amount + fee <= limit
  message "With the fee of {fee}, {amount} is more than we can lend."
rule cap: if tier is gold then limit <= 5000 else limit <= 1000
rule long_loans: if term is long then tier is silver
  message "A {term} term lowers what you can borrow."
```

```stet
import forms/saferules { ClientRules, Rules, Values, recommended_limit }

const rules_text: Str = embed "loan.rules"

fn main() {
  rules = Rules.parse(rules_text)
  facts: Values = Map.of_pairs([("fee", "24.50"), ("limit", "2000"), ("tier", "gold")])
  sent = "{rules.split(facts, recommended_limit).client}"
  Console.print(sent)

  entry: Values = Map.of_pairs([("amount", "3000"), ("term", "short")])
  Console.print("{ClientRules.parse(sent).check(entry).size}")  // 0, since some limit would allow it
  Console.print("{rules.check(entry, facts)}")  // ["within"]
  for message in rules.messages(entry, facts) {
    Console.print(message)  // With the fee of 24.5, 3000 is more than we can lend.
  }
}
```

This is all that's sent. Each rule names the original rules that it came from.

```
public amount: number
public term: [short, long]
from minimum: amount >= 100
from cap, within: amount <= 4975.5
from cap, long_loans, within: if term is long then amount <= 975.5
message minimum: "{amount} is too little. The least is 100."
message within: "With the fee of 24.5, {amount} is more than we can lend."
message long_loans: "A {term} term lowers what you can borrow."
```

Without the messages, it's just the first five lines.

**Nothing marks the end of this text, so see that it arrives whole,** as it does inside JSON. If it's
cut off, it may still be read, and `amount <= 49` would turn good entries away.

## Calls

| Call | What it returns |
|-|-|
| `Rules.parse(text)` | The full rules. It fails with a `ParseError`, which has a line and a column. |
| `rules.split(facts)`, `rules.split(facts, limit)` | `client`, the rules to send; `server_checks`, the names of the rules that an entry could still break after passing those; and `is_complete`, which is false if the limit cut it short. |
| `"{client}"`, `ClientRules.parse(text)` | The client's rules as text, and back. They can also be part of a JSON message. |
| `client.rules()` | Each client rule's `text` and `sources`. Its `messages` are empty here. |
| `client.check(entry)` | The client rules that an entry breaks, each with its `messages`. |
| `client.guide(draft)`, `client.guide(draft, limit)` | What to tell a visitor who hasn't finished, as described below. |
| `rules.check(entry, facts)` | The names of the original rules that it breaks. |
| `rules.messages(entry, facts)` | The messages of those rules, in the order that the rules were written. It fails as `rules.check` does. |

An entry has the public values, and the facts have the known and private ones. Both are maps of text,
and a number is written as in `12`, `-0.25` or `1/3`. A value that's missing or unreadable fails with
`BadEntry`, which you can show to the visitor, or with `BadFact`, which is only for your log.

**Always call `rules.check` on the server,** since a visitor can skip the client. Its answer does
depend on private values, so show no more of it than you mean to. Rule names, messages, known values and
the numbers written in rules can all reach the client, so make a secret threshold a private field.

## Messages

A rule may end with `message` and one quoted text. In it, `{name}` stands for the value of a public or
known field that's declared above, `{{` and `}}` stand for braces, and `""` for a quote. Any other
brace or name is a `ParseError`. **A message may not name a private field,** since the visitor would
see its value.

An option is put in exactly as it's spelled. A number is written as a range's end is, so `24.50`
becomes `24.5`, and `2/6` becomes `1/3`.

Each rule that `client.check` or `client.guide` reports has the messages of its sources, in the
sources' order. That's ASCII order, where capitals come before small letters, so `Zone` comes before
`age`. On the loan above, `cap` has none:

```stet
entry: Values = Map.of_pairs([("amount", "3000"), ("term", "long")])
expect client.check(entry)[0].messages == [
  "A long term lowers what you can borrow.",
  "With the fee of 24.5, 3000 is more than we can lend.",
]
```

- A message that lacks a value is left out, as when a draft's field is blank or unreadable. So a
  broken rule may have no messages, and an empty list of them doesn't mean that an entry passes.
- A public rule that others imply may be dropped, and its message with it. Beside `amount <= limit` and
  `limit <= 5000`, a rejection names those two and never `amount <= 10000`, so give them messages too.
- No entry can break a rule whose condition mentions a private field and no public one, so the client
  is never sent its message. It still names that rule as a source, and the server still gives the
  message when the rule is broken. Any other message is sent if its rule is a source of a client rule.
- **The client can still show the message of a rule that isn't broken,** since it only knows that
  some rules can't all be met. That happens for a rule that mentions both a public and a private
  field, if it's one of several sources, as `long_loans` is above for a visitor whose tier is silver.
  It also happens for any of the sources of the rule `false`, and for any of the mistakes that
  guidance reports because they can't be met together. So word those messages as advice.
- The server gives just the messages of the rules that are broken, which tells the visitor which
  those are.
- Messages are plain text, so escape them before you put them in HTML.

## Guiding a form

A draft is an entry with any of its fields filled in. Guidance needs only the client's rules, and
never fails. Here the visitor has asked the loan above for 3000:

```stet
draft: Values = Map.of_pairs([("amount", "3000"), ("term", "")])
guidance = client.guide(draft, recommended_limit)
expect guidance.blank == ["term"] and not guidance.is_dead_end
expect guidance.choices["term"] == :options(["short"])
expect guidance.choices["amount"]
  == :ranges([Range { low: :included("100"), high: :included("4975.5") }])
```

If they choose a long term anyway, the draft is a dead end. Its one mistake is the rule `if term is
long then amount <= 975.5`, with the fields `amount` and `term`. The choices show both ways out:
`amount` may be 100 to 975.5, and `term` may be short.

| In a `Guidance` | What it has |
|-|-|
| `blank` | The fields that are missing, empty or only spaces, unless that text is one of their options. |
| `unreadable` | A `BadEntry` for each other field that can't be read. Those are then treated as blank. |
| `is_dead_end` | Whether no way of filling the blanks passes the client's rules. |
| `mistakes` | The client rules to blame, in their order. Each has its `text`, its `sources`, their `messages` and the filled `fields` that it mentions. |
| `choices` | For every field, blank or filled, its `:options` or its `:ranges`. |
| `is_complete` | False if the limit cut it short. |

Client rules are *linked* if they share a blank field, directly or through other rules. For each
linked set that can't be met, `mistakes` has every rule that can't be met on its own. If there's none,
it has some that can't be met together, of which none could be spared. For a finished form, that's
just what `client.check` gives.

A field's choices treat it as blank, and are exactly the values with which the rules that mention it,
and those that are linked to them, can still be met. So an unrelated mistake doesn't empty them. But
if a client rule is `false`, no field has any choice.

Fields and options are in their declared order. Ranges are in rising order, none is empty, and no two
could be joined. Each end is `:included`, `:excluded` or `:absent`, and is written exactly, as in
`975.5` or `10/3`. A single value is a range with both ends included.

## Limiting the work

Without a limit, a split is always complete, but some small rules take exponential time. So give it
one if anyone is waiting:

```stet
split = rules.split(facts, recommended_limit)
if not split.is_complete { Log.line("some checks were left for the server") }
```

A limit is a whole number of steps, from 0 up. They're counted and not timed, so the same rules, known
values and limit always give the same result. `recommended_limit` is 5,000,000, which takes about
0.1 s to use up in a native build.

A result that was cut short is sent and used like any other. It gives up just three promises:
- The client may accept an entry that no private values could save.
- The client may have a rule that its others imply.
- A rule may be in `server_checks` needlessly.

Even with a limit of 0, the client enforces every rule that mentions no private field, and none of
those is in `server_checks`.

Each set of rules that are linked by private fields gets the whole limit to itself, and so does the
tidying up at the end. So a set that splits completely on its own keeps all of its rejections,
whatever else is written, and ten hard sets take ten times as long as one. A set that's cut short may
give the client nothing but its parts that have no private field.

Guidance takes a limit too, and a page should always give one. If it's cut short, it may offer too
many choices, miss a dead end or a rule, or report a rule that could be spared. Even with a limit of
0, it lists the blank and unreadable fields, reports each broken rule that has no blank field, and
keeps each field to the rules that mention no other. The search for mistakes gets the whole limit
once, and so does the search for choices, however many sets of rules there are. Each takes the
smallest sets first, counting their terms and listed options, so a hard set can only cost those that
are at least as large their exact answers.

## The rule language

Declare each field above the rules that use it. Line breaks don't matter, and `#` starts a comment.

| To write | Example |
|-|-|
| A field that the visitor enters | `public amount: number` |
| One that the server has, and may reveal | `known city: [paris, "New York"]` |
| One that it mustn't reveal | `private tier: [gold, silver]` |
| A rule | `rule minimum: amount >= 100` |
| A rule with a message | `rule minimum: amount >= 100 message "{amount} is too little."` |
| A category condition | `tier is gold`, `tier is not gold`, `tier in [gold, silver]`, `city not in [paris]` |
| A comparison, by `<`, `<=`, `=`, `!=`, `>=` or `>` | `0 < amount <= 2/3 * (limit - fee) + 0.5` |
| A combination | `not a`, `a and b`, `a or b`, `if a then b`, `if a then b else c`, `(a)`, `true`, `false` |

Numbers are exact fractions of any size. Comparisons are linear, so a field can't be multiplied or
divided by a field. Inside a quoted option, write `""` for a quote.

## What's proved

The proofs cover all rules and limits, but they share three gaps:
- They start from the rules and values as they were read. Reading is only tested, and that includes
  which fields are private, and that adding a message doesn't change how its rule is read.
- They're about calls that return. That a call finishes, and doesn't panic, is only tested.
- They'd let any split or guidance that has a limit be cut short. So a promise that needs a
  **complete** result is only sure to apply without a limit, or when `is_complete` is true.

These are **proved** of splits and checks, for values that can be read. The first five also cover a
client that read its rules from a split's text (proved.stet).
- The client never rejects an entry that the server accepts.
- If a client rule rejects an entry, then so does one of the original rules that it names.
- If the result is **complete**, the client accepts an entry only if some private values would meet
  all of the rules.
- The client accepts an entry only if it meets each rule that mentions no private field.
- An entry that passes the client can only break the rules in `server_checks`.
- Each rule in `server_checks` mentions a private field.
- If the result is **complete**, each of those is needed: some entry passes the client and, for some
  private values, breaks that rule.
- A split without a limit is complete.
- A client rule names only original rules. If it names several, they're linked by the private fields
  that they share, directly or through other rules, unless the client's only rule is `false`. The
  proof doesn't say that every named rule was needed.
- A split with a given limit, or none, is the same whatever the private values are. That includes its
  messages.
- `rules.check` names just the rules that are broken. It takes the public values from the entry, and
  the others from the facts alone.
- `client.check` lists the sources of just the client rules that are broken.

It's also proved that both checks fail just when a value can't be read, and then name such a field:
a public one in a `BadEntry`, and a known or private one in a `BadFact`.

These are **proved** of `client.guide`, for all client rules and drafts:
- If an entry passes the client's rules, no draft made from its values is a dead end, and each of its
  values is among that field's choices. The same goes for an entry that the server accepts, with the
  client of any split, even one that was read from text (proved.stet).
- A draft is called a dead end only if no values for its blanks pass the client's rules. If guidance
  is **complete**, every such draft is.
- If it's **complete** and finds no dead end, then after any one choice is taken, some values for the
  other blanks pass the client's rules.
- Every field has an entry in `choices`, and guidance without a limit is complete.

These are **proved** of messages (saferules.stet and proofs/messages.stet):
- A split's client has no message for a rule that mentions a private field and no public one. That it
  does have the others that it needs is only tested.
- Rules that differ only in their messages get the same answer from `rules.check`. Their splits, the
  rules that their clients report, and their guidance differ only in messages too.
- The server's messages show nothing of the private values but which rules are broken. Facts with the
  same known values that break the same rules give the same messages.
- Sending a split as text doesn't change the messages that are filled in for a given rule and entry
  or draft. That the client's check and guidance then report the same rules, with those messages and
  in the same order, is only tested.
- `rules.messages` fails just when a value can't be read. That it gives the same `BadEntry` or
  `BadFact` as `rules.check` is only tested.

These are **checked on every call** of `split`, by checks that are themselves proved. If a bug broke
either, it would panic instead of returning the rules.
- The client's rules and messages mention only public fields.
- Their text can be read back, as rules that have the same sources and messages and reject the same
  entries. The writer and the reader aren't proved, so this is what carries the proofs over to the
  text. It only speaks for a client with the same version of this package.

Two more things are checked as they happen, and would panic if they were wrong: the arithmetic that
shows that some comparisons can't all be met, and that each range's end reads back as the same number.

These are **only tested**:
- What each message says, which ones are given and in what order, and which are refused.
  tests/random_rules.tests compares random messages with a separate model, on the server and the client.
- Which fields guidance lists as blank or unreadable, which rules it reports and with which fields,
  and that it reports those without a blank field under any limit. tests/random_drafts.tests compares
  random drafts with a separate model.
- That choices are exact in a draft that's a dead end, the order of options and ranges, that ranges
  are joined, and that their ends are in their shortest form.
- Guidance is the same after the rules are sent as text, and doesn't panic. A limit keeps its time
  short (test/guidance_speed.stet), and easy forms are guided completely under the recommended one.
  tests/random_lists.tests checks that of lists that depend on each other.
- A hard set of rules costs no smaller one its exact choices, whichever fields are filled.
- The text of a rule or a number is read as it was meant. Random rules from the whole language, with
  three private numbers and two private categories, are compared with a separate model.
- A split finishes, and doesn't panic. test/deep_rules.stet tries that at the limit on nesting, and
  tests/long_lists.tests on rules with many alternatives.
- A limit keeps a split's time and text small. tests/support/hard_rules.stet has rules that are hard for each
  part of it, and test/split_speed.stet times them. Memory was only measured by hand.
- That goes for long `else if` tables too. tests/random_tables.tests compares tables of many shapes
  with a plain lookup and bounds their text, and test/table_speed.stet times 2,000 rows of each.
- Known fields cost a split little more than numbers do (test/known_fields_speed.stet).
- Easy rules split completely under the recommended limit.
- A set of rules that splits completely on its own keeps its rejections beside hard ones.
- Reading a rule gives at most as many tests as it has bytes, and as many again for each `else`.
- The client's rules and messages come through JSON unchanged, and a `ClientRule`'s `text` describes
  its rule.
- If the result is **complete**, no client rule is implied by the others.
- The rule `false` doesn't mix sets of rules that share no field, and a rule that comes from one row
  of a table of prices names no other row.

## Speed

Checking an entry only evaluates the rules, and on the client writes out those that it breaks.
Splitting does the hard work, and depends only on the known values, so keep the result if it's slow.

All of the times here are for a native build. Guidance is about ten times slower in a page's script.
It's also slower on tables of thousands of rules, where it can take seconds under the recommended
limit. These times are from bench/main.stet:

| Rules | Without a limit | With the recommended limit |
|-|-|-|
| 250, with a private limit for each field | 0.06 s | 0.03 s |
| 2,000 of the same | 4 s | 0.3 s, cut short |
| A list of 250 private prices | 0.8 s | 0.1 s, cut short |
| 20 bands of a private score, each limiting two fields | 0.03 s | 0.03 s |
| 100 such bands | 6 s | 0.1 s, cut short |
| 30 that each mention three public and three private numbers | 4 s | 0.1 s, cut short |

Without a limit, a split takes exponential time at worst, so try your rules before you rely on them.
These are known to be slow:
- A total of many private amounts that each depend on a public choice. The client's rules then grow
  exponentially too.
- A dozen or more rules that mix `or` or `if` with several private numbers. Most take a moment, but a
  few take a minute.
- A list of 20 or more alternatives, such as `a and b or c and d or …`, if the split meets it again
  in other words. That happens if another rule has the list with wider limits, if each alternative
  has a needless test, or sometimes if the list decides a private category.

Guidance for 2,000 fields that have nothing to do with each other takes 0.01 s. Under the recommended
limit, hard forms of up to a few hundred rules take 0.1 to 0.5 s. Choices are cut short at about 45
blank numbers in one sum or chain, 70 bands, or six amounts that are each all or nothing and make up
a total. They can be cut short by a value with thousands of digits too.

One list that depends on another is guided exactly, whichever is declared first, and 50 countries of
60 cities each take about 0.01 s. With a rule for each country, as in `if country is fr then city in
[…]`, choices are cut short once the countries times all of the cities come to about 1.7 million, as
170 countries of 60 cities do. If the rules go from the cities to the country, that's about 1 million.
With a rule for each city, it's about 900 cities.

Under a limit, an `else if` table of 600 rows splits in about 0.1 s, and one of 2,000 in 0.1 to 1.2 s.
If its rows exclude each other, as bands do, the client's text is about as long as the table's. If
they overlap, it's usually 3 to 5 times as long. It can be 15 times, for about 100 rows of mixed kinds.

A rule with many known fields splits in about the same time as it would with their numbers written in,
with any limit or none.

Reading a table or a list, setting it out for a split, and writing the client's rules and reading
them back all take time that can grow with the square of its length. A split's limit doesn't cut
those short, though none grows exponentially. So don't read or split rules from someone you don't
trust without limits on CPU and memory. Limit the size of an entry too, since 100 KB of fractions can
take 0.2 s to check, and 1 MB takes seconds.

Messages take none of a limit, and aren't cut short by one. A number that they show is written once
for each call, which takes up to 0.15 s for 100 KB of digits, and 9 s for 1 MB.
