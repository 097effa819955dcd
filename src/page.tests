fn number_text(number: Int) -> List<u8> {
  var page = Page()
  page.add_number(number)
  copy page.text()
}

test "a number is written as usual" (number: Int, small: i32) {
  for n in [number, Int(small), Int(small) / 1000] { expect number_text(n).utf8() == "{n}" }
}

test "so is each one next to a power of ten" {
  number = each(1, -1) * 10.pow(each(0..11)) + each(-1, 0, 1)
  expect number_text(number).utf8() == "{number}"
}

test "every four digits come out right, in either half" {
  var page = Page(), expected = ""
  for half in 0..10_000 {
    page.add_number(half * 10_001)
    expected.add_int(half * 10_001)
  }

  expect page.text().utf8() == expected
}

test "trimming leaves the earlier text alone" {
  text = each("", " \n ", "A", "\n A B", "A\n B \n", " £ ")
  var page = Page()
  page.add("label: {text}")
  page.trim_from(7)
  expect page.text().utf8() == "label: {text.trim()}"
}
