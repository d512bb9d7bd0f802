expect parse(none, "  retire \t l1 ") == :command(:retire("L1"))
expect parse(none, "") fails :unknown_command
expect parse(none, [0xff]) fails :unknown_command
expect parse(none, "RETIRE") fails :bad_arguments
expect parse(none, "BLOCKED A") fails :bad_arguments

test "a bad name is refused" {
  name = each("-", "-A", "A,B", "DRÉH", "A".repeat(33))
  expect parse(none, "RETIRE {name}") fails :bad_name
}

test "a bad number is refused" {
  expect parse(
    none,
    "LATHE L1 {each("0", "101", "-1", "1.5", "9".repeat(30))} 20 STEEL",
  ) fails :bad_number
  expect parse(
    none,
    "LATHE L1 8 {each("0", "-1", "1.00001", "X", "9".repeat(30))} STEEL",
  ) fails :bad_number
}

test "a list has at most 100 names, each of them once" {
  names = List.filled_by(100, i => "M{i}").join(",")
  expect parse(none, "LATHE L1 8 20 {names}") is :command(_)
  expect parse(none, "LATHE L1 8 20 {names},STEEL") fails :bad_list
  expect parse(none, "LATHE L1 8 20 STEEL,steel") fails :bad_list
  expect parse(none, "LATHE L1 8 20 STEEL,") fails :bad_name
}

test "no line makes the parser panic" (line: List<u8>) {
  _ = parse(none, line) catch _ { return }
}
