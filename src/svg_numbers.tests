test "numbers have many spellings, and needn't be parted if that's clear" {
  expect list("") == []
  expect list(" 1,2 ,\t3\r\n, 4 ") == [1.0, 2.0, 3.0, 4.0]
  expect list(".5.5-1e0+2.-.25") == [0.5, 0.5, -1.0, 2.0, -0.25]
  expect list("1E2 1e+2 25e-2.5 1.e1") == [100.0, 100.0, 0.25, 0.5, 10.0]
  expect list("007 1e-999") == [7.0, 0.0]
}

test "a list that's misspelled is refused" {
  text = each(",1", "1,", "1,,2", ".", "-", "--1", "- 1", "1e", "1e+", "e1", "nan", "0x1", "1px")
  expect list(text) fails :malformed
  expect points("0,0 4,0 2") fails :malformed
  expect list("1e999") fails :too_large
}

test "any numbers read back from their text" (numbers: List<F64>) {
  finite = numbers.filter(it => it.is_finite())
  expect list(finite.map(it => "{it}").join(each(" ", ",", " ,\n"))) == finite
}

test "a length is in px, or has no unit" {
  expect length(each("-15", " -15px ", "-1.5e1px")) == -15.0
  expect length(each("1em", "1ex", "2mm", "50%", "0pt")) fails :other_unit
  expect length(each("", "px", "1 px", "1 2", "1,", "auto")) fails :malformed
  expect size("-1") fails :negative
  expect size("-0") == 0.0
}
