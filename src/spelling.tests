test "names are alike whatever their case, and whatever spaces they have" {
  written = each("Relative To", "RELATIVE_TO", "relative\tto", "\u{feff} relative_to\u{a0}\u{200b}")
  expect is_misspelling(written, "relative_to") and is_misspelling("relative_to", written)
  expect is_misspelling("Old Mill", "old\u{3000}mill")
  expect is_misspelling("a  b", "a__b")
}

test "a name doesn't misspell itself, or one that differs in any other way" {
  (a, b) = each(
    ("Mesa", "Mesa"),
    ("mesa 2", "mesa2"),
    ("mesa  2", "mesa 2"),
    ("mesa-2", "mesa_2"),
    ("mesa_", "mesa "),
    ("_mesa", "mesa"),
    ("Århus", "århus"),
    ("\u{212a}iel", "kiel"),
    ("mesa\u{200f}", "mesa"),
  )
  expect not is_misspelling(a, b) and not is_misspelling(b, a)
}

test "only spaces and A to Z are changed, of all the characters" {
  for code in 0..=0x10ffff {
    c = Char.of(u32(code)) else continue
    text = "{c}"
    expect key_of("{c}a{c}b{c}")
      == if text.is_blank() { "a_b" } else { "{text}a{text}b{text}".lower_ascii() }
  }
}
