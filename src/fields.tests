fn number_in(line: Str, header: Str = "a,b,c") -> F64 {
  Header.parse(header, ["b"]).record(line).number("b")
}

fn fault_in(line: Str, header: Str = "a,b,c") -> Text {
  _ = number_in(line, header) catch fault { return "{fault}" }
  "no fault"
}

test "a field is found by its name, without its spaces or quotes" {
  expect number_in("1,2.5,3") == 2.5
  expect number_in(" -4e1 ,x", header: " b , other") == -40.0
  expect number_in(`"x, y","+.5",`) == 0.5
}

test "what isn't a number is never a zero" {
  expect fault_in(each("1,,3", "1, ,3", `1,"",3`, "1,\u{a0},3")) == `"b" is missing`
  cell = each("NaN", "inf", "1e999", "-", ".", "0x10", "2O", "20C", "1 2")
  expect number_in("1,{cell},3") fails Fault { field: "b", problem: :not_a_number(_) }
}

test "a line must have a cell for each column" {
  expect fault_in("1,2") == `"c" is missing, as the line has fewer cells than the header`
  expect fault_in("1,2,5,3") == `"c" should be last, but the line has more cells than the header`
  expect number_in("1,2", header: each("a,b,", "a,b,\u{a0}")) fails Fault {
    field: "column 3",
    problem: :cut_short,
  }
}

test "a stray quote or CR is blamed on its own field" {
  expect fault_in(`1,"2,3`) == `"b" can't be read, as a quote isn't closed`
  expect number_in(`"1,2,3`) fails Fault { field: "a", .. }
  expect number_in(each(`1,2,3"`, `1,2,"3"x`, "1,2,3\r4")) fails Fault { field: "c", .. }
}

test "a header must have each required column once" {
  expect fault_in("", header: each("", "a,c", "B")) == `"b" isn't in the header`
  expect fault_in("", header: "b,a,b") == `"b" is in the header twice`
}

test "an optional column may be left out or blank, but not repeated" {
  expect not Header.parse("a", ["a"], ["b"]).record("1").gives("b")
  header = Header.parse("b,a", ["a"], ["b"])
  expect header.record("x,1").gives("b")
  expect not header.record(each(",1", " ,1", "\u{a0},1")).gives("b")
  expect Header.parse("c,c,b,b,a", ["a"], ["b", "c"]) fails Fault {
    field: "b",
    problem: :twice_in_header,
  }

  expect Header.parse("b,b", ["a"], ["b"]) fails Fault { field: "a", problem: :not_in_header }
}

test "a misspelled optional column is blamed in its usual place" {
  expect Header.parse(
    each("a,B", "a,b,B", "a,b,b,B", "c,c,B,a", "C,B,a"),
    ["a"],
    ["b", "c"],
  ) fails Fault { field: "b", problem: :misspelled_optional_column }
  expect Header.parse("C,b,b,a", ["a"], ["b", "c"]) fails Fault { field: "b", .. }
  expect Header.parse("B,A", ["a"], ["b"]) fails Fault { field: "a", problem: :not_in_header }
}

test "text can't be empty or garbled" {
  header = Header.parse("a,b", ["a"])
  expect header.record("Århus,").text("a") == "Århus"
  expect header.record(",x").text("a") fails Fault { field: "a", problem: :missing }
  expect header.record(each("x\u{fffd},", "x\u{1b}[2J,", "\u{0},")).text("a") fails Fault {
    field: "a",
    problem: :garbled,
  }
}

test "any line gives a number or a fault" (line: Text, header: Text) {
  _ = fault_in(line)
  _ = fault_in(line, header)
}
