test "a window turns over at its first year" {
  window = PivotWindow(1970)
  expect window.resolve(70) == 1970
  expect window.resolve(99) == 1999
  expect window.resolve(0) == 2000
  expect window.resolve(69) == 2069
  expect window.has(1970) and window.has(2069)
  expect not window.has(1969) and not window.has(2070)
}

test "a window can be one century, or at either end of the years" {
  expect PivotWindow(2000).resolve(99) == 2099
  expect PivotWindow(1900).resolve(0) == 1900
  expect PivotWindow(2100).resolve(99) == 2199
  expect FirstYear.of(1899) is none and FirstYear.of(2101) is none
}

test "any year from 1900 to 2100 can begin a window" {
  for year in 1900..=2100 { expect FirstYear.of(year) == year }
}
