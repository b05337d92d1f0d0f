expect parse("-157.25") == -157.25
expect parse("-1.5725E+02") == -157.25
expect parse("-3999999999.000000001") == -3999999999.000000001
expect parse("-76.02663273509017") == -76.026632735

test "a tenth decimal place doesn't disturb the first nine" {
  expect parse("-12345678.1234567891") == -12345678.123456789
  expect parse("-3999999999.00000010001") == -3999999999.0000001
}

test "what isn't a finite number in range is no energy" {
  expect parse(each("", "nan", "inf", "-inf", "-1e999", "-5e9", "1 2", "-1.5 Eh")) is none
}
