import ./headers { Columns }

fn number_in(line: Str, header: Str = "a,b,c") -> F64 {
  Record.parse(line, Header.parse(header, Columns { required: ["b"] })).number("b")
}

fn fault_in(line: Str, header: Str = "a,b,c") -> Text {
  _ = number_in(line, header) catch fault { return "{fault}" }
  "no fault"
}

test "a field is found by its name, without its spaces or quotes" {
  expect number_in("1,2.5,3") == 2.5
  expect number_in(" -4e1 ,x", header: " b , other") == -40.0
  expect number_in(`"x, y","+.5",`) == 0.5
}

test "what isn't a number is never a zero" {
  expect fault_in(each("1,,3", "1, ,3", `1,"",3`, "1,\u{a0},3")) == `"b" is missing`
  cell = each("NaN", "inf", "1e999", "-", ".", "0x10", "2O", "20C", "1 2")
  expect number_in("1,{cell},3") fails Fault { field: "b", problem: :not_a_number(_) }
}

test "a line must have a cell for each column" {
  expect fault_in("1,2") == `"c" is missing, as the line has fewer cells than the header`
  expect fault_in("1,2,5,3") == `"c" should be last, but the line has more cells than the header`
  expect number_in("1,2", header: each("a,b,", "a,b,\u{a0}")) fails Fault {
    field: "column 3",
    problem: :cut_short,
  }
}

test "a stray quote or CR is blamed on its own field" {
  expect fault_in(`1,"2,3`) == `"b" can't be read, as a quote isn't closed`
  expect number_in(`"1,2,3`) fails Fault { field: "a", .. }
  expect number_in(each(`1,2,3"`, `1,2,"3"x`, "1,2,3\r4")) fails Fault { field: "c", .. }
}

test "text can't be empty or garbled" {
  header = Header.parse("a,b", Columns { required: ["a"] })
  expect Record.parse("Århus,", header).text("a") == "Århus"
  expect Record.parse(",x", header).text("a") fails Fault { field: "a", problem: :missing }
  expect Record.parse(each("x\u{fffd},", "x\u{1b}[2J,", "\u{0},"), header).text("a") fails Fault {
    field: "a",
    problem: :garbled,
  }
}

test "any line gives a number or a fault" (line: Text, header: Text) {
  _ = fault_in(line)
  _ = fault_in(line, header)
}
