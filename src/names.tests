test "ordinary names are accepted, in any script" {
  name = each("a", "Q1 report.pdf", ".profile", "...", "議事録", "a".repeat(255))
  expect Name.of(name) is not none
}

test "a name that could pass for a path, or for another name, is refused" {
  name = each("", ".", "..", "a/b", "a\\b", " a", "a\u{a0}", "a\nb", "\u{202e}fdp.exe")
  expect Name.of(name) is none
}

expect Name.of("a".repeat(256)) is none
expect key("Café") == key("CAFE\u{301}")
expect key("Café") != key("Cafe")

expect search_key(" CAFE\u{301} ") == " café "
expect search_key("/") == "/"

test "a search for a whole name looks for its key" (text: Text) {
  name = Name.of(text) else return
  expect search_key(name) == key(name)
}

expect alternative("a.txt", 1, keeps_extension: true) == "a (restored).txt"
expect alternative("a.b.txt", 2, keeps_extension: true) == "a.b (restored 2).txt"
expect alternative(".profile", 1, keeps_extension: true) == ".profile (restored)"
expect alternative("v1.2", 1, keeps_extension: false) == "v1.2 (restored)"

test "a long name is cut between characters, and keeps its file type" {
  expect alternative("é".repeat(125) + ".jpeg", 1, true) == "é".repeat(119) + " (restored).jpeg"
  expect alternative("a." + "b".repeat(253), 1, true) == "a." + "b".repeat(242) + " (restored)"
}

test "each attempt gives a new name" (text: Text, copies: u8, a: u16, b: u16, is_file: Bool) {
  name = Name.of(text.repeat(copies).first_bytes(max_bytes)) else return
  (first, second) = (alternative(name, Int(a) + 1, is_file), alternative(name, Int(b) + 1, is_file))
  expect (key(first) == key(second)) == (a == b)
}
