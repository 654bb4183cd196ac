test "ordinary names are accepted, in any script" {
  name = each("a", "Q1 report.pdf", ".profile", "...", "議事録", "a".repeat(255))
  expect Name.of(name) is not none
}

test "a name that could pass for a path, or for another name, is refused" {
  name = each("", ".", "..", "a/b", "a\\b", " a", "a\u{a0}", "a\nb", "\u{202e}fdp.exe")
  expect Name.of(name) is none
}

expect Name.of("a".repeat(256)) is none
expect key("Café") == key("CAFE\u{301}")
expect key("Café") != key("Cafe")
