# Notes

## Rules that must always hold
These hold with any limit, or none. A split or guidance without a limit is always complete.
1. The client never rejects an entry that the server could accept, and guidance never rules one out.
   No draft made from its values is a dead end, and each of its values is among that field's choices.
2. The client's rules never mention a private field, and nor does any message. The client is never
   sent the message of a rule that mentions a private field and no public one.
3. A split depends only on the rules, the known values and the limit. Guidance depends only on the
   client's rules, the draft and the limit.
4. Each client rule names original rules, and follows from those alone. Unless it's `false`, they're
   linked by the private fields that they share.
5. If a split is complete, the client rejects every entry that no private values could make
   acceptable, and has no rule that its others imply.
6. The client enforces every rule but those that are listed for the server, and each of those mentions
   a private field. If the split is complete, each can be broken by an entry that passes the client.
7. A client can always read a split's rules after they've been sent as text or JSON. They then say the
   same, and give the same guidance and messages.
8. Under a given limit, no rules make the time, memory or text of a split or of guidance grow
   exponentially. An `else if` table that's cut short is sent in text of its own order of size.
9. In a split, each set of rules that shares no private field with the rest gets the whole limit. So
   if it splits completely on its own under some limit, it keeps all of its rejections under that limit.
10. In guidance, which runs on every keystroke, the search for mistakes gets the limit just once, and
    so does the search for choices. Each takes the smallest sets first, so a hard set only costs those
    that are at least as large their exact answers. For a filled field's choices, the set is all of the
    rules that it would link if it were blank.
11. Guidance never fails. It lists the unreadable and the blank fields, and reports each broken rule
    that has no blank field.
12. If guidance is complete and finds no dead end, then after taking any one choice, the draft can
    still be finished so that it passes the client's rules.
13. Messages never change which entries pass, which rules are reported, or any field's choices.

## Other rules that a user would notice

### Reading rules
- A line, and so a comment, ends at LF, CR LF or CR. Inside quotes, those are part of the option
  or the message.
- A name is ASCII letters, digits and `_`, and no two rules or fields can share one.
- A known field can't multiply another field, though the product would be linear once it's substituted.
- A rule's mentions are those of its condition as it's read, before the known values are put in. So
  the `a` in `a - a`, or in `a > 0 and false`, doesn't count, and nor does one in its message.
- Text that's nested more than 500 levels deep is refused, to protect the stack. That goes for the
  client's text too. An `else if` doesn't add a level.
- Each `else` repeats the premises before it. An `if` with an `else` is refused if other `else`s inside
  its premises give those more tests than it has bytes of text, as about eight nested levels do.

### Reading values
- Both checks need a value for every field, even if no rule mentions it. A split needs only the known
  ones.
- Other keys in an entry or in the facts are ignored, including a private field's name in an entry.
- ASCII spaces, tabs and line breaks are ignored around a number, and leave a draft's field blank. A
  no-break space is unreadable. An option has to match exactly.

### Splits
- "Smaller" means fewer fields, and no rule that the others imply. It needn't mean fewer rules: three
  lower and three upper bounds on one private number imply nine comparisons.
- "Could accept" means for some private values, and a private number can be any fraction. There are
  no whole-number fields.
- A client rule names the rules that went into it, even if one could have been spared. They and their
  messages are in ASCII order, so `Zone` comes before `age`.
- Derived conditions with the same sources are joined into one client rule.
- If nothing can meet the rules, given the known values, a complete result has the one client rule
  `false`, which names some rules that conflict, and no checks are left for the server.
- `server_checks` includes rules about private fields alone, since no entry can guarantee those.
- A limited split that runs out of work while tidying up is cut short, even if it lost no rejection.
- A complete result with a limit may be worded or ordered differently from the one without, and its
  `false` may name another conflict.
- A rule with more than eight known fields may have its tests sent in another order than it would
  with eight or fewer.
- An `else if` table of more than 32 rows may be sent without the earlier premises that a row plainly
  excludes, or with many rows sharing one copy of them. That goes for one in client text that was
  written by hand too. A split that's cut short may have the rows of a shorter table share them.
- A long table that mentions a private field can lose its public rows too, if its set is cut short.
- A client rule with more than 300 levels of `and` and `or` is rearranged to have fewer, whether it
  was derived or read. It says the same, but may be longer, and won't look like its sources.

### Guidance
- Client rules are linked if they share a blank field, directly or through other rules. That goes by
  the fields in their text, even if the draft's values have made one of those irrelevant. Conditions
  that were joined into one client rule count as one.
- For each linked set that can't be met, `mistakes` has every rule that can't be met on its own. If
  there's none, it has just one conflict, with no rule to spare. Mistakes are in the rules' order, and
  for a finished form they're just what `client.check` gives.
- A field's choices treat it as blank, and are exactly the values with which the rules that mention it,
  and those that are linked to them, can still be met. So an unrelated mistake doesn't empty them. But
  if a client rule is `false`, no field has any choice.
- Fields and options are in their declared order. Ranges are in rising order, none is empty, and no two
  could be joined. A single value is a range with both ends included. An end is written exactly, in
  its shortest form, as in `975.5` or `10/3`.
- In client text that was written by hand, `c is a and c is b` counts as `false`, which is how it's
  sent on. A reported rule's text is the check's, so it may lose such a `false` when it's sent.
- Guidance that's cut short says that a draft is a dead end only if it reports a rule.

### Messages
- The client is sent the message of each source of its rules, unless rule 2 forbids it. It still names
  such a source, and the server still gives the message when that rule is broken.
- An option is put in exactly as it's spelled. A number is written as a range's end is, so `24.50`
  becomes `24.5`, and `2/6` becomes `1/3`.
- Two rules whose messages read the same give that text twice, and `message ""` gives an empty one.
- A space inside a message's braces, as in `{ amount }`, is an error.
- A message needn't name the same fields as its rule. Those that only it names don't link rules, and
  aren't among a mistake's `fields`.
