# Reviews

The ticket "Long tables, an untrue message and lost choices" dealt with each bug and question in the
two reviews below. README.md says what holds now.

## 2027-01-09, at adb4b38

I called the package from a program that isn't committed. I compared 60,000 random sets of rules,
under random limits, with a model of my own: the server's verdicts, every message, blank and
unreadable fields, the form of ranges, and whether text and JSON change a check or guidance. Nothing
differed, and nothing panicked. I also tried odd numbers, braces, quotes and line ends, keywords as
names, 40,000 options, and long tables written as rows, as alternatives and as `else if` chains.

### Bugs, worst first

**1. Under a limit, a table of a few hundred `else if` rows takes minutes to split.** There are the
public numbers `weight` and `price`, and one rule with a row for each i from 0 to n - 1:

```
rule rate: if 0 <= weight < 10 then price >= 10
  else if 10 <= weight < 20 then price >= 11
  else if …  # if 10i <= weight < 10i + 10 then price >= i + 10
```

| Rows | The rules' text | `split(facts, recommended_limit)` | `split(facts)` |
|-|-|-|-|
| 200 | 9 KB | 2.6 s, and sends 577 KB | 0.4 s, and sends 11 KB |
| 400 | 19 KB | 44 s, and sends 2.8 MB | 2.2 s, and sends 21 KB |
| 600 | 29 KB | 230 s, and sends 6.6 MB | 6 s, and sends 32 KB |

It should take seconds at most. README.md says to give a limit "if anyone is waiting", that this one
takes about 0.1 s, and that it keeps a split's time and text small. Here it makes the split up to 38
times slower. README.md does warn that writing rules out and reading them back isn't limited, but
`ClientRules.parse` reads the 6.6 MB in 1 s. The same 600 rows as separate rules split in 0.06 s.

A limit of 0 is no quicker: 45 s for 400 rows. A table for 120 countries and 5 plans, with rows such as
`else if country is c7 and plan is p2 then price >= 47`, takes 97 s under the recommended limit.
Without a limit, I stopped that one after 8 minutes.

**2. Filling in one field takes away the exact choices of a small set of unrelated rules.** All of
the fields are public numbers, and there's a `q` and an `r` for each i from 1 to 100:

```
rule r1: if age < 1 then q1 <= 1 else q1 <= 5  # and so on, to: if age < 100 then q100 <= 1 …
rule part: deposit <= price
rule most: price + deposit <= 1000
rule least: deposit >= 100
rule fifth: 5 * deposit >= price
rule third: 3 * deposit <= price + 900
```

Under the recommended limit, guidance for an empty draft gives `price` the range 100 to 2500/3. With
an `age` of 30, it offers every number for `price`, and says that it isn't complete. The range should
be the same. By rule 15 in NOTES.md, a hard set only costs those that are at least as large their
exact answers, and the only hard one here is the 100 rules that decide the choices for `age`.

**3. Sources, and so their messages, aren't in alphabetical order if a name has a capital.** With
`public a: number private p: number rule Zone: p <= 5 message "Z" rule age: a <= p message "a"` and an
`a` of 9, `client.check` gives the sources `Zone, age` and the messages `Z`, `a`. README.md says that
the order is alphabetical, which puts `age` first. This is minor, and it may be README.md that should
change, since rules without messages have to split into the same text as before.

### For the owner to decide

Each of these is allowed by README.md or NOTES.md, or isn't ruled out, but could hurt a user.
- **The client can show a message that's untrue.** Take `rule ok: a <= score` and `rule flag: score <=
  5 message "Your score is under review"`, where `score` is private and is 1. A visitor who enters 9
  is told that their score is under review, though `flag` isn't broken. Every client is sent that text.
- **A public rule's message is lost if other rules imply that rule.** Take `rule most: amount <= 10000
  message "We lend up to 10000."`, with `amount <= limit` and `limit <= 5000` as two rules without
  messages. For 20000, the client rejects the entry with no message, so the visitor never gets as far
  as the server, which has one.
- **Client text that's cut short can still be read.** `from cap, within: amount <= 49`, cut from
  `4975.5`, is read without complaint, and rejects good entries. Nothing marks the text's end.
- **Guidance can take seconds on a keystroke.** With n rules such as `if zip is z7 then weight <= 17`,
  one for each option, and only a weight that's too much for them all, it takes 1 s for 1,000 rules and
  4 s for 4,000, under the recommended limit. README.md's slowest form takes 0.5 s.

## 2027-01-09, at b7b96ed

I looked where the review above didn't, again from a program that isn't committed. Its bugs are still
open, since the code hasn't changed. These found no wrong answer and no panic:
- I compared 64,000 random sets of rules with an exact model of my own: whether a client rule follows
  from its sources or from the other client rules, `server_checks`, which rules guidance blames and
  whether one could be spared, and each field's choices at and beside the ends of its ranges.
- I sent 518,000 larger sets as text under small limits, and 7,800 rules that nest up to 480 times.
  Those that were read gave the same text and guidance afterwards.
- For rule 9 in NOTES.md, I put 73,000 sets beside a hard one, each under about the least limit that
  it needs on its own. None lost a rejection.
- I built the caller as JavaScript, and gave it the deepest rules and forms of up to 3,000 rules. Its
  answers were the same, and it didn't run out of stack.
- I ran README.md's example in a new project, after `stet add`.

I also timed 23,000 random tables of 30 to 3,000 rows. Each that took over 8 s to split had thousands
of known fields in one rule, which led to the bug.

### Bug

**1. A rule with many known fields takes minutes to split, whatever the limit.** There are the public
numbers `weight` and `price`. For each i from 1 to n, there's a known number `ki`, with the value 10i,
and a row in one rule:

```
rule rate: if weight < k1 then price >= 1
  else if weight < k2 then price >= 2
  else if …  # if weight < ki then price >= i
```

It needs no `else`, though it then takes more rows. With the same known fields, a public number
`count`, and a public `item` with the options `o1` to `on`:

```
rule stock: item is o1 and count <= k1 or item is o2 and count <= k2 or …
```

| Rule | Rows | `split(facts, recommended_limit)` | The same, with `10`, `20`, … written for `k1`, `k2`, … |
|-|-|-|-|
| `rate` | 400 | 9 s | 0.04 s |
| `rate` | 800 (46 KB) | 95 s | 0.05 s |
| `stock` | 2,500 | 10 s | 0.13 s |
| `stock` | 5,000 (310 KB) | 65 s | 0.4 s |

It should take about as long as it does with the numbers written in, since the client gets the same
text either way, to the byte. README.md says that a limit keeps a split's time small, and a server has
to split again whenever a known value changes. A limit of 0 is no quicker: 93 s for 800 rows of `rate`,
and 74 s for 5,000 of `stock`.

This differs from bug 1 above, which a split without a limit escapes, and which swells the client's
text. Here 800 rows of `rate` take 98 s without a limit too, and the text stays small. README.md's
warning about `else if` chains doesn't cover `stock`, and its list of slow rules has neither.

### For the owner to decide

Neither of these breaks a promise, but README.md wouldn't lead a user to expect them.
- **The recommended limit cuts guidance short on two ordinary lists.** Take the public categories
  `country` and `city`, with a rule for each country, as in `if country is o3 then city in [c180, …]`.
  With 50 countries of 60 cities each, choosing a country leaves 1,510 cities on offer, and not 60.
  Guidance gives up after 0.02 s, and the exact answer takes 0.04 s without a limit. With just 20
  countries of 25 cities, choosing a city leaves all 20 countries on offer if `city` is declared first,
  and only the right one if `country` is. Guidance does say that it isn't complete. README.md's list
  of where choices are cut short has nothing about options.
- **Guidance is about ten times slower in JavaScript,** where a page may run it. With 600 rules such as
  `x7 != m`, all about public numbers, an empty draft takes 1 s on Node under the recommended limit,
  and 0.09 s natively. README.md doesn't say which kind of build its times are for.
