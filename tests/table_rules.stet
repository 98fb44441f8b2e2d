// Long tables and lists, for tests and scripts.

// Lists options, as in "[c1, c2, c3]".
pub fn options(prefix: Str, first: Int, count: Size) -> Text {
  "[{List.filled_by(count, i => "{prefix}{first + i}").join(", ")}]"
}

// The least price for each of 600 bands of weight.
pub fn bands() -> Text {
  rows = List.filled_by(600, n => "if {10 * n} <= weight < {10 * n + 10} then price >= {n + 10}")
  "public weight: number public price: number rule rate: {rows.join(" else ")}"
}

// The least price for each of 120 countries and 5 plans.
pub fn plans() -> Text {
  rows = List.filled_by(600, n => {
    (country, plan) = (n / 5 + 1, n % 5 + 1)
    "if country is c{country} and plan is p{plan} then price >= {country + 20 * plan}"
  })

  """
    public country: {options("c", 1, 120)} public plan: {options("p", 1, 5)} public price: number
    rule rate: {rows.join(" else ")}
    """
}
