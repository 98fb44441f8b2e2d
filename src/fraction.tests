fn rewritten(text: Str) -> Text? { "{try Fraction.parse(text)}" }

test "a number is written in its simplest exact form" {
  expect rewritten("+012") == "12"
  expect rewritten("1200") == "1200"
  expect rewritten("-0") == "0"
  expect rewritten("12.50") == "12.5"
  expect rewritten("-.05") == "-0.05"
  expect rewritten("7.") == "7"
  expect rewritten("1/8") == "0.125"
  expect rewritten("-4/6") == "-2/3"
  expect rewritten("99999999999999999999999.1") == "99999999999999999999999.1"
}

test "anything else isn't a number" {
  text =
    each("", ".", "-", ".-5", "1.2.3", "1/0", "1/-2", "1/", "1.5/2", "1e3", "1,000", "NaN", "½")
  expect Fraction.parse(text) is none
}

test "a fraction reads back with the same value" (above: Int, below: u16) {
  numerator = Integer.from_int(above)
  denominator = Integer.from_int(Int(below) + 1)
  back = Fraction.parse("{Fraction { numerator, denominator }}") else panic("it's a number")
  expect back.numerator.mul(denominator) == numerator.mul(back.denominator)
}
