# Reviews

## 2027-01-09, at adb4b38

I called the package from a program that isn't committed. I compared 60,000 random sets of rules,
under random limits, with a model of my own: the server's verdicts, every message, blank and
unreadable fields, the form of ranges, and whether text and JSON change a check or guidance. Nothing
differed, and nothing panicked. I also tried odd numbers, braces, quotes and line ends, keywords as
names, 40,000 options, and long tables written as rows, as alternatives and as `else if` chains.

### Bugs, worst first

**1. Under a limit, a table of a few hundred `else if` rows takes minutes to split.** There are the
public numbers `weight` and `price`, and one rule with a row for each i from 0 to n - 1:

```
rule rate: if 0 <= weight < 10 then price >= 10
  else if 10 <= weight < 20 then price >= 11
  else if …  # if 10i <= weight < 10i + 10 then price >= i + 10
```

| Rows | The rules' text | `split(facts, recommended_limit)` | `split(facts)` |
|-|-|-|-|
| 200 | 9 KB | 2.6 s, and sends 577 KB | 0.4 s, and sends 11 KB |
| 400 | 19 KB | 44 s, and sends 2.8 MB | 2.2 s, and sends 21 KB |
| 600 | 29 KB | 230 s, and sends 6.6 MB | 6 s, and sends 32 KB |

It should take seconds at most. README.md says to give a limit "if anyone is waiting", that this one
takes about 0.1 s, and that it keeps a split's time and text small. Here it makes the split up to 38
times slower. README.md does warn that writing rules out and reading them back isn't limited, but
`ClientRules.parse` reads the 6.6 MB in 1 s. The same 600 rows as separate rules split in 0.06 s.

A limit of 0 is no quicker: 45 s for 400 rows. A table for 120 countries and 5 plans, with rows such as
`else if country is c7 and plan is p2 then price >= 47`, takes 97 s under the recommended limit.
Without a limit, I stopped that one after 8 minutes.

**2. Filling in one field takes away the exact choices of a small set of unrelated rules.** All of
the fields are public numbers, and there's a `q` and an `r` for each i from 1 to 100:

```
rule r1: if age < 1 then q1 <= 1 else q1 <= 5  # and so on, to: if age < 100 then q100 <= 1 …
rule part: deposit <= price
rule most: price + deposit <= 1000
rule least: deposit >= 100
rule fifth: 5 * deposit >= price
rule third: 3 * deposit <= price + 900
```

Under the recommended limit, guidance for an empty draft gives `price` the range 100 to 2500/3. With
an `age` of 30, it offers every number for `price`, and says that it isn't complete. The range should
be the same. By rule 15 in NOTES.md, a hard set only costs those that are at least as large their
exact answers, and the only hard one here is the 100 rules that decide the choices for `age`.

**3. Sources, and so their messages, aren't in alphabetical order if a name has a capital.** With
`public a: number private p: number rule Zone: p <= 5 message "Z" rule age: a <= p message "a"` and an
`a` of 9, `client.check` gives the sources `Zone, age` and the messages `Z`, `a`. README.md says that
the order is alphabetical, which puts `age` first. This is minor, and it may be README.md that should
change, since rules without messages have to split into the same text as before.

### For the owner to decide

Each of these is allowed by README.md or NOTES.md, or isn't ruled out, but could hurt a user.
- **The client can show a message that's untrue.** Take `rule ok: a <= score` and `rule flag: score <=
  5 message "Your score is under review"`, where `score` is private and is 1. A visitor who enters 9
  is told that their score is under review, though `flag` isn't broken. Every client is sent that text.
- **A public rule's message is lost if other rules imply that rule.** Take `rule most: amount <= 10000
  message "We lend up to 10000."`, with `amount <= limit` and `limit <= 5000` as two rules without
  messages. For 20000, the client rejects the entry with no message, so the visitor never gets as far
  as the server, which has one.
- **Client text that's cut short can still be read.** `from cap, within: amount <= 49`, cut from
  `4975.5`, is read without complaint, and rejects good entries. Nothing marks the text's end.
- **Guidance can take seconds on a keystroke.** With n rules such as `if zip is z7 then weight <= 17`,
  one for each option, and only a weight that's too much for them all, it takes 1 s for 1,000 rules and
  4 s for 4,000, under the recommended limit. README.md's slowest form takes 0.5 s.
