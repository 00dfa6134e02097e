test "years are shown with their era, and there is no year zero" {
  expect [show(-1258), show(0), show(1)] == ["1259 BC", "1 BC", "AD 1"]
  expect show_span(-1399, -1129) == "1400–1130 BC"
  expect show_span(-49, 20) == "50 BC–AD 20"
  expect show_span(5, 20) == "AD 5–20"
  expect show_span(-147, -147) == "148 BC"
}

test "a year that is shown reads back" (year: Year) { expect parse(show(year)) == year }

test "the usual spellings are read" {
  expect parse(each("1259bc", " 1259 BCE ", "1259 cal BC", "BC 1259")) == -1258
  expect parse(each("43 AD", "cal AD 43", "43 ce")) == 43
}

test "a year that could be misread is refused" {
  expect parse(each("", "1259", "-1259", "3200 BP")) fails Slip.no_era
  expect parse(each("0 BC", "-5 BC", "AD 99999")) fails Slip.out_of_range
  expect parse("12.5 BC") fails Slip.not_digits
}
