// Rules that are long tables and lists.

import saferules { Values }
import ./inputs { options }

// The least price for each of 600 bands of weight.
pub fn bands() -> Text {
  rows = List.filled_by(600, n => "if {10 * n} <= weight < {10 * n + 10} then price >= {n + 10}")
  "public weight: number public price: number rule rate: {rows.join(" else ")}"
}

// The least price for each of 120 countries and 5 plans.
pub fn plans() -> Text {
  rows = List.filled_by(600, n => {
    (country, plan) = (n / 5 + 1, n % 5 + 1)
    "if country is c{country} and plan is p{plan} then price >= {country + 20 * plan}"
  })

  """
    public country: {options("c", 1, 120)} public plan: {options("p", 1, 5)} public price: number
    rule rate: {rows.join(" else ")}
    """
}

// The least price below each of 800 weights. `limit` writes the nth of those.
pub fn thresholds(limit: fn(Int) -> Text) -> Text {
  rows = List.filled_by(800, i => "if weight < {limit(i + 1)} then price >= {i + 1}")
  "public weight: number public price: number {known_fields(800)} rule rate: {rows.join(" else ")}"
}

// The most that can be had of each of 5,000 items.
pub fn stock(limit: fn(Int) -> Text) -> Text {
  items = List.filled_by(5000, i => "item is o{i + 1} and count <= {limit(i + 1)}")
  """
    public count: number public item: {options("o", 1, 5000)} {known_fields(5000)}
    rule stock: {items.join(" or ")}
    """
}

// 50 countries with 60 cities each.
pub fn cities(is_city_first: Bool) -> Text {
  var fields: List<Text> = [
    "public country: {options("o", 0, 50)}",
    "public city: {options("c", 0, 3000)}",
  ]
  if is_city_first { fields.reverse() }
  rules =
    List.filled_by(50, n => "rule r{n}: if country is o{n} then city in {options("c", 60 * n, 60)}")
  (fields + rules).join("\n")
}

// An entry for a table whose rows have these shapes.
pub data Parcel { weight: Int, size: Int, country: Int, plan: Int, price: Int }

// Some of these exclude the earlier rows, some merge with them, and some do neither.
pub type Shape = band | threshold | corner | stair | slope | either_side | country | plan | tier

// The mark goes before each limit. It's "k" to use a known field, or "" to write the number in.
pub fn Shape.premise(self, n: Int, mark: Str) -> Text {
  match self {
    :band => "{mark}{n} <= weight < {mark}{n + 1}"
    :threshold => "weight < {mark}{n}"
    :corner => "weight < {mark}{n} and size <= {mark}{n}"
    :stair => "weight < {mark}{n} and size + {mark}{n} < 200"
    :slope => "weight + {n} * size < {n} * {mark}{n}"
    :either_side => "weight = {mark}{n} or size = {mark}{n}"
    :country => "country is c{n}"
    :plan => "country is c{n / 5} and plan is p{n % 5}"
    :tier => "plan is not p{n % 5} and weight <= {mark}{n}"
  }
}

pub fn Shape.applies(self, n: Int, parcel: Parcel) -> Bool {
  Parcel { weight, size, country, plan, .. } = parcel
  match self {
    :band => weight == n
    :threshold => weight < n
    :corner => weight < n and size <= n
    :stair => weight < n and size + n < 200
    :slope => weight + n * size < n * n
    :either_side => weight == n or size == n
    :country => country == n
    :plan => country == n / 5 and plan == n % 5
    :tier => plan != n % 5 and weight <= n
  }
}

// Declares a parcel's fields, for rows whose numbers are below the count.
pub fn parcel_fields(count: Size) -> Text {
  """
    public weight: number public size: number public price: number
    public country: {options("c", 0, count)} public plan: {options("p", 0, 5)}
    """
}

// Declares the known fields k0 to k{last}.
pub fn known_fields(last: Size) -> Text {
  List.filled_by(last + 1, n => "known k{n}: number").join(" ")
}

// Gives each of those its own number, times the factor.
pub fn known_values(last: Size, factor: Int = 1) -> Values {
  Map.of_pairs(List.filled_by(last + 1, n => ("k{n}", "{factor * n}")))
}

// Rows of one shape. Row n needs a price of n.
pub fn Shape.rows(self, count: Size, mark: Str = "") -> Text {
  List.filled_by(count, n => "if {@premise(n, mark)} then price >= {n}").join(" else ")
}
