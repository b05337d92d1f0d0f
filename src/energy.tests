import ./spellings { Spelling }

expect parse("-157.25") == -157.25
expect parse("-1.5725E+02") == -157.25
expect parse("-3999999999.000000001") == -3999999999.000000001
expect parse("-76.02663273509017") == -76.026632735

test "a tenth decimal place doesn't disturb the first nine" {
  expect parse("-12345678.1234567891") == -12345678.123456789
  expect parse("-3999999999.00000010001") == -3999999999.0000001
}

// `beyond` is the twelve digits after the ninth place.
test "any number is rounded to the nearest energy, and a tie to the even one" (
  energy: Energy,
  drawn: u32,
  spelling: Spelling,
) {
  half = 500_000_000_000
  beyond = each(0, 1, half - 1, half, half + 1, 2 * half - 1, Int(drawn) * 200)
  (sign, size) = (if energy < 0 { -1 } else { 1 }, energy.units.abs())
  rounded = size + Int(beyond > half or (beyond == half and size % 2 == 1))

  text = spelling.write(sign < 0, "{size}{beyond.zero_pad(12)}", 21)
  expect parse(text) == Energy.of(Amount.units(sign * rounded))
}

test "what isn't a finite number in range is no energy" {
  expect parse(each("", "nan", "inf", "-inf", "-1e999", "-5e9", "1 2", "-1.5 Eh")) is none
}

test "the ends of the range are exact" {
  expect parse(each("4e-11", "-5e-10", "1e-400", "1e-99999999999999999999", "-0.0")) == 0
  expect parse("-4000000000.0000000004") == -4000000000
  expect parse(each("-4000000000.0000000006", "9223372036.8547758079", "99999999999.0000000001"))
    is none
}

test "an exponent may have four digits" {
  expect parse("-1.57251234567891E+0002") == -157.251234568
  expect parse("-1.57251234567000E+0002") == -157.251234567
  expect parse("-1.5725E+0002") == -157.25
  expect parse(each("0.00000000000000E+0000", "0e9999")) == 0
  expect parse("4.000000000E+0009") == 4000000000
  expect parse(each("4.000000001E+0009", "1e9999")) is none
}
