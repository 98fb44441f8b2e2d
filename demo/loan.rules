public amount: number
public term: [short, long]
known fee: number
private limit: number
private tier: [gold, silver]

rule minimum: amount >= 100
rule within: amount + fee <= limit
rule cap: if tier is gold then limit <= 5000 else limit <= 1000
rule long_loans: if term is long then tier is silver
