test "numbers that look the same have the same look" {
  twin = each(
    "a-1",
    " A-1 ",
    "A\u{200b}-1",
    "A-1\u{2060}",
    "A\u{ad}-1",
    "A\u{fe0f}-1",
    "A\u{2011}1",
    "A\u{2013}1",
    "A\u{2212}1",
    "\u{ff21}-\u{ff11}",
  )
  expect look_of(twin) == look_of("A-1")
}

test "spaces and accents are compared as they're shown" {
  expect look_of(each("A  1", "A\u{a0}1", "A\t1", "A \u{200b} 1")) == look_of("A 1")
  expect look_of("E\u{301}-1") == look_of("É-1")
}

test "numbers that look different have different looks" {
  numbers = ["A-1", "A1", "A 1", "A-01", "A-11", "A-1 1", "A/1", "Á-1", "B-1"]
  expect Set.of(numbers.map(look_of)).size == numbers.size
}

test "a plain number has nothing invisible, and nothing from another alphabet" {
  expect is_plain(each("TR-1042", "12/b (old) #3", "Cañon 7", "E\u{301}-1"))
  expect not is_plain(
    each(
      "A\u{200b}-1",
      "A\u{200a}-1",
      "A\u{2800}-1",
      "A\u{0}-1",
      "A\n1",
      "\u{202e}1-A",
      "A\u{2013}1",
      "\u{410}-1",
      "\u{391}-1",
      "\u{13aa}-1",
      "i\u{307}-1",
    )
  )
}

test "no character that's put into a plain number is lost from its look" {
  for code in 0x21..0x3000 {
    number = "A{Char(code)}1"
    if is_plain(number) { expect look_of(number) != look_of("A1") }
  }
}
