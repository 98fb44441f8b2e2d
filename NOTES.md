# Notes

## Open questions
- **Does "smaller" mean fewer rules?** It can't always, if the client is to keep all that the rules
  imply: three lower and three upper bounds on one private number imply nine comparisons. We keep
  everything, and take "smaller" to mean fewer fields and no rule that the others imply.
- **May a split give up some rejections to stay small and quick?** We assume not, so it has no limit.
  Twelve yes-or-no extras, each with a private surcharge, turn 1 KB of rules into 750 KB in 20 s. The
  alternative is a budget, past which more is left to the server. That would break rule 5.
- **Must a client rule name only the sources that it needs?** We name those that went into it. On
  random rules, about one in ten with several sources has one to spare. For a private `t`,
  `if t is gold then x < 1` and `if t is not gold then x < 2` give `x < 2`, which also names
  `if t is silver then x < 1`. Dropping spares would cost a search for each source.
- **Are the rules themselves secret?** We assume that only the private fields are. A rule's name and
  its numbers can reach the client: `amount <= limit` and `limit <= 5000` give `amount <= 5000`. A
  secret threshold has to be a private field.

## Rules that must always hold
1. The client never rejects an entry that the server could accept.
2. The client's rules never mention a private field.
3. The client's rules are the same whatever the private values are.
4. Each client rule names original rules, and follows from those alone. Unless it's `false`, they're
   linked by the private fields that they share.
5. The client rejects every entry that no private values could make acceptable.
6. An entry that passes the client's rules can only break a rule that's listed for the server.
   Each rule that's listed can be broken by such an entry.
7. A client can always read a split's text, and the rules that it reads say the same.

## Other rules that a user would notice
- "Could accept" means for some private values, and a private number can be any fraction. There are
  no whole-number fields.
- A known field can't multiply another field, though the product would be linear once it's substituted.
- Every declared field needs a value, even if no rule mentions it. A split needs only the known ones.
- Other keys in an entry or in the facts are ignored, including a private field's name in an entry.
- Spaces around a number are ignored. An option has to match exactly.
- If nothing can meet the rules, given the known values, the client gets the one rule `false`, which
  names some rules that conflict, and no checks are left for the server.
- A rule that the others imply is dropped, even if it's all public, so a rejection may name the
  others instead.
- Derived conditions with the same sources are joined into one client rule.
- `server_checks` includes rules about private fields alone, since no entry can guarantee those.
- A line, and so a comment, ends at LF, CR LF or CR. Inside quotes, those are part of the option.
- A name is ASCII letters, digits and `_`, and no two rules or fields can share one.
- Text that's nested more than 500 levels deep is refused, to protect the stack. That goes for the
  client's text too. An `else if` doesn't add a level.
- Each `else` repeats the premises before it. An `if` with an `else` is refused if other `else`s inside
  its premises give those more tests than it has bytes of text, as about eight nested levels do.
- A client rule with more than 300 levels of `and` and `or` is rearranged to have fewer, whether it
  was derived or read. It says the same, but may be longer, and won't look like its sources.
