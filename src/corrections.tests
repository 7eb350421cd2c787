const block_1_7 = Label { page: 1, number: 7 }

test "a block can be given any of the map's eight roles" {
  name = each("headline", "subheading", "body", "sidebar", "footnote", "jump", "header", "footer")
  expect parse("1.7 is {name}") is some(Correction { change: :becomes(role), .. })
    and role.name == name
}

expect parse(" \t1.7\u{a0} is  body ") == Correction { label: block_1_7, change: :becomes(:body) }
expect parse("12.10 is body")?.label == Label { page: 12, number: 10 }
expect parse(each("", " \t", "#", "# 1.7 is body", "  #1.7")) == none
expect parse("1.7 is caption") fails :unknown_role("caption")

test "a line that's nearly a correction is unreadable" {
  line = each("1.7", "1.7 is", "1.7 was body", "1.7 IS body", "1.7 is body # at last", "is body")
  expect parse(line) fails :unreadable
}

test "a block's number is two whole numbers with a dot between them" {
  number = each("7", "1.", ".7", "1.7.1", "1,7", "-1.7", "1.+7", "[1.7]", "1.{"9".repeat(30)}")
  expect parse("{number} is body") fails :unreadable
}

expect parse("2.2 continues 1.7")?.change == :continues(block_1_7)
expect parse("2.2 continues nothing")?.change == :continues(none)
expect parse("2.2 continues {each("", "it", "1.7 1.8")}") fails :unreadable

expect parse("1.8 follows 1.7")?.change == :follows(block_1_7)
expect parse("1.8 follows nothing")?.change == :follows(none)

expect parse("1.5 splits at line 26")?.change == :splits(26)

expect parse(
  "1.5 splits {each("26", "at 26", "at line", "at line -1", "at line 2 3")}"
) fails :unreadable
