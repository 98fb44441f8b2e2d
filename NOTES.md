# Notes

## Open questions
- **Does "smaller" mean fewer rules?** It can't always, if the client is to keep all that the rules
  imply: three lower and three upper bounds on one private number imply nine comparisons. We keep
  everything, and take "smaller" to mean fewer fields and no rule that the others imply.
- **Are the rules themselves secret?** We assume that only the private fields are. A rule's name and
  its numbers can reach the client: `amount <= limit` and `limit <= 5000` give `amount <= 5000`. A
  secret threshold has to be a private field.

## Rules that must always hold
1. The client never rejects an entry that the server could accept.
2. The client's rules never mention a private field.
3. The client's rules are the same whatever the private values are.
4. Each client rule names original rules, and follows from those alone.
5. The client rejects every entry that no private values could make acceptable.
6. An entry that passes the client's rules can only break a rule that's listed for the server.
