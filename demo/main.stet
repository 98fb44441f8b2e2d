// A loan form. The server knows each customer's credit limit and tier, and the client mustn't.

import saferules { ClientRules, Rules, Values, recommended_limit }

const rules_text: Str = embed "loan.rules"

fn main() {
  // On the server, before the form is shown.
  rules = Rules.parse(rules_text)
  facts: Values = Map.of_pairs([("fee", "24.50"), ("limit", "2000"), ("tier", "gold")])
  split = rules.split(facts, recommended_limit)
  sent = "{split.client}"
  Console.print("Sent to the client:\n{sent}")
  Console.print("Left for the server: {split.server_checks.join(", ")}\n")

  // On the client, which has only that text.
  client = ClientRules.parse(sent)
  for amount in ["lots", "9000", "3000", "1500"] {
    entry: Values = Map.of_pairs([("amount", amount), ("term", "short")])
    rejections = client.check(entry) catch unreadable {
      Console.print("{amount}: the client says that {unreadable}")
      continue
    }

    if rejections.first() is some(broken) {
      Console.print("{amount}: the client needs {broken.text}")
      for message in broken.messages { Console.print("  {message}") }
      continue
    }

    // Back on the server, which checks every rule, since a visitor can skip the client's.
    is_accepted = rules.check(entry, facts).is_empty()
    Console.print("{amount}: the server {if is_accepted { "accepts" } else { "refuses" }} it")
    for message in rules.messages(entry, facts) { Console.print("  {message}") }
  }
}
