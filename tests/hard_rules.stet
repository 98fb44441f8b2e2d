// Rules that take exponential time to split in full, for tests and scripts.

import saferules { Values }

fn listed(count: Size, separator: Str, item: fn(Int) -> Text) -> Text {
  List.filled_by(count, i => item(i + 1)).join(separator)
}

// Gives a value to each of the fields prefix1, prefix2 and so on.
pub fn numbered(prefix: Str, count: Size, value: Str) -> Values {
  Map.of_pairs(List.filled_by(count, i => ("{prefix}{i + 1}", "{value}")))
}

// Two lists of alternatives that differ only in their limits.
pub fn two_lists(count: Size) -> Text {
  """
    {listed(count, " ", n => "public id{n}: [yes, no] public age{n}: number")}
    rule child: {listed(count, " or ", n => "id{n} is yes and age{n} <= 17")}
    rule young: {listed(count, " or ", n => "id{n} is yes and age{n} <= 20")}
    """
}

// Lines with a private stock and a bulk discount, whose total has to be within a private credit.
pub fn cart(count: Size, is_stock_first: Bool = true) -> Text {
  stock = listed(count, " ", n => "rule have{n}: 0 <= q{n} <= stock{n} <= 100")
  prices = listed(count, " ", n => {
    "rule price{n}: if q{n} >= 10 then cost{n} = {n + 3} * q{n} else cost{n} = {n + 4} * q{n}"
  })

  """
    private credit: number
    {listed(count, " ", n => "public q{n}: number private stock{n}: number private cost{n}: number")}
    {if is_stock_first { stock } else { "" }}
    rule top: credit <= 9000
    {prices}
    rule total: {listed(count, " + ", n => "cost{n}")} <= credit
    {if is_stock_first { "" } else { stock }}
    """
}

// Yes-or-no extras with private surcharges, of which each combination has a different total.
pub fn extras(count: Size) -> Text {
  """
    public amount: number private credit: number
    {listed(count, " ", n => "public e{n}: [yes, no] private s{n}: number")}
    rule top: credit <= 1000
    {listed(count, " ", n => "rule x{n}: if e{n} is yes then s{n} >= {2.pow(n - 1)} else s{n} = 0")}
    rule total: amount + {listed(count, " + ", n => "s{n}")} <= credit
    """
}
