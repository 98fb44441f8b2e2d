public amount: number
public term: [short, long]
known fee: number
private limit: number
private tier: [gold, silver]

rule minimum: amount >= 100
  message "{amount} is too little. The least is 100."
rule within: amount + fee <= limit
  message "With the fee of {fee}, {amount} is more than we can lend."
rule cap: if tier is gold then limit <= 5000 else limit <= 1000
rule long_loans: if term is long then tier is silver
  message "A {term} term lowers what you can borrow."
