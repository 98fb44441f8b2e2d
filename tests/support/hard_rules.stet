// Rules that take exponential time to split or to guide in full.

import random { Rng }
import ./inputs { series }

// Two lists of alternatives that differ only in their limits.
pub fn two_lists(count: Size) -> Text {
  """
    {series(count, " ", n => "public id{n}: [yes, no] public age{n}: number")}
    rule child: {series(count, " or ", n => "id{n} is yes and age{n} <= 17")}
    rule young: {series(count, " or ", n => "id{n} is yes and age{n} <= 20")}
    """
}

// Lines with a private stock and a bulk discount, whose total has to be within a private credit.
pub fn cart(count: Size, is_stock_first: Bool = true) -> Text {
  stock = series(count, " ", n => "rule have{n}: 0 <= q{n} <= stock{n} <= 100")
  prices = series(count, " ", n => {
    "rule price{n}: if q{n} >= 10 then cost{n} = {n + 3} * q{n} else cost{n} = {n + 4} * q{n}"
  })

  """
    private credit: number
    {series(count, " ", n => "public q{n}: number private stock{n}: number private cost{n}: number")}
    {if is_stock_first { stock } else { "" }}
    rule top: credit <= 9000
    {prices}
    rule total: {series(count, " + ", n => "cost{n}")} <= credit
    {if is_stock_first { "" } else { stock }}
    """
}

// Yes-or-no extras with private surcharges, of which each combination has a different total.
pub fn extras(count: Size) -> Text {
  """
    public amount: number private credit: number
    {series(count, " ", n => "public e{n}: [yes, no] private s{n}: number")}
    rule top: credit <= 1000
    {series(count, " ", n => "rule x{n}: if e{n} is yes then s{n} >= {2.pow(n - 1)} else s{n} = 0")}
    rule total: amount + {series(count, " + ", n => "s{n}")} <= credit
    """
}

// Amounts that are each nothing or a different power of two, so that every even total is possible.
pub fn sums(count: Size) -> Text {
  """
    public total: number
    {series(count, " ", n => "public a{n}: number rule p{n}: a{n} = 0 or a{n} = {2.pow(n)}")}
    rule sum: total = {series(count, " + ", n => "a{n}")}
    """
}

// More guests than rooms, and no two may share. Only trying every way shows that it's impossible.
pub fn crowded_rooms(rooms: Size, visibility: Str) -> Text {
  series(rooms + 1, " ", guest => {
    "{visibility} guest{guest}: [{series(rooms, ", ", room => "r{room}")}] "
      + series(guest - 1, " ", other => {
        "rule apart{guest}_{other}: " + series(
          rooms,
          " and ",
          room => "not (guest{guest} is r{room} and guest{other} is r{room})",
        )
      })
  })
}

// Each alternative has a test that can't matter, and that's written back in other words.
pub fn needless_tests(count: Size) -> Text {
  """
    {series(count, " ", n => "public id{n}: [yes, no] public age{n}: number public kind{n}: [a, b]")}
    rule papers: {series(count, " or ", n => "id{n} is yes and (age{n} < 3 or kind{n} is a and kind{n} is b)")}
    """
}

// Private categories that each choose one of two public amounts for a total.
pub fn private_choices(count: Size) -> Text {
  """
    {series(count, " ", n => "private way{n}: [a, b] private part{n}: number public a{n}: number public b{n}: number")}
    {series(count, " ", n => "rule choice{n}: if way{n} is a then part{n} >= a{n} else part{n} >= b{n}")}
    rule sum: {series(count, " + ", n => "part{n}")} <= 100
    """
}

// Comparisons that each mention every field, so that eliminating one multiplies them, and lengthens
// their numbers.
pub fn dense(count: Size, edit rng: Rng) -> Text {
  series(count, " ", n => "{if n % 2 == 0 { "public" } else { "private" }} v{n}: number ")
    + series(3 * count, " ", n => {
      "rule dense{n}: {series(count, " + ", v => "{rng.below(1999) - 999} * v{v}")} <= 100"
    })
}

// Rules that each have three alternatives, about a few numbers of which half are private.
pub fn tangle(count: Size, edit rng: Rng) -> Text {
  series(8, " ", n => "{if n % 2 == 0 { "public" } else { "private" }} t{n}: number ")
    + series(count, " ", n => {
      "rule tangle{n}: " + series(3, " or ", _ => {
        "{series(3, " + ", _ => "{rng.below(19) - 9} * t{rng.below(8) + 1}")} <= {rng.below(19) - 9}"
      })
    })
}

// Between them, these make each part of a split blow up: its searches, both kinds of elimination,
// its numbers, and reading its text back.
pub type Hardship =
  | lists
  | cart
  | extras
  | public_rooms
  | private_rooms
  | needless
  | choices
  | dense
  | tangle

pub fn Hardship.rules(self, count: Size, edit rng: Rng) -> Text {
  match self {
    :lists => two_lists(count)
    :cart => cart(count)
    :extras => extras(count)
    :public_rooms => crowded_rooms(count / 2, "public")
    :private_rooms => crowded_rooms(count / 2, "private")
    :needless => needless_tests(count)
    :choices => private_choices(count)
    :dense => dense(count / 2, edit rng)
    :tangle => tangle(count, edit rng)
  }
}
