import ./fields { Record }

const may_have_b = Columns { required: ["a"], optional: ["b"] }
const may_have_b_and_c = Columns { required: ["a"], optional: ["b", "c"] }

fn fault_in(header: Str) -> Text {
  _ = Header.parse(header, Columns { required: ["b"] }) catch fault { return "{fault}" }
  "no fault"
}

test "a header must have each required column once" {
  expect fault_in(each("", "a,c", "B")) == `"b" isn't in the header`
  expect fault_in("b,a,b") == `"b" is in the header twice`
}

test "an optional column may be left out or blank, but not repeated" {
  expect not Record.parse("1", Header.parse("a", may_have_b)).gives("b")
  header = Header.parse("b,a", may_have_b)
  expect Record.parse("x,1", header).gives("b")
  expect not Record.parse(each(",1", " ,1", "\u{a0},1"), header).gives("b")
  expect Header.parse("c,c,b,b,a", may_have_b_and_c) fails Fault {
    field: "b",
    problem: :twice_in_header,
  }

  expect Header.parse("b,b", may_have_b) fails Fault { field: "a", problem: :not_in_header }
}

test "a misspelled optional column is blamed in its usual place" {
  expect Header.parse(
    each("a,B", "a,b,B", "a,b,b,B", "c,c,B,a", "C,B,a"),
    may_have_b_and_c,
  ) fails Fault { field: "b", problem: :misspelled_optional_column }
  expect Header.parse("C,b,b,a", may_have_b_and_c) fails Fault { field: "b", .. }
  expect Header.parse("B,A", may_have_b) fails Fault { field: "a", problem: :not_in_header }
}
