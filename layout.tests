expect check_layout([number("bags", 0, 9), number("always_one", 1, 1), text("name", 0)]) succeeds
expect check_layout([number("bags", 0, 9), text("bags", 4)]) fails :repeated_name("bags")
expect check_layout([number("bags", 1, 0)]) fails :empty_range("bags")

test "a field holds the ends of its range, and nothing beyond them" {
  kind = Kind.number(-2, 5)
  expect kind.holds(:number(each(-2, 5)))
  expect not kind.holds(:number(each(-3, 6)))
  expect not kind.holds(:text("1"))
}

test "text is measured in bytes" {
  expect Kind.text(6).holds(:text("دبي"))
  expect not Kind.text(5).holds(:text("دبي"))
}
