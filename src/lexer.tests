fn tokens(source: [u8]) -> Text {
  var shown = List<Text>(), token = token_from(source, 0)
  while token.kind is not :end {
    shown.push("{token.kind.name} {token.text.utf8_lossy()}")
    token = token_from(source, token.at + token.text.size)
  }

  shown.join(", ")
}

test "the longest token is taken" {
  expect tokens("007x_1<==") == "number 007, name x_1, fixed <=, fixed ="
  expect tokens("a!=b! =") == "name a, fixed !=, name b, stray !, fixed ="
}

test "only the grammar's own words are reserved" {
  expect tokens("days day Day dayz A AB bool")
    == "fixed days, fixed day, name Day, name dayz, fixed A, name AB, name bool"
}

test "a comment may hold any bytes, but only blanks after a CR" {
  expect tokens(concat(["a#", [u8(0), 255], "\r \r\n#\n\t\rc # d"])) == "name a, name c"
  expect tokens("a # b\r \rc\nd") == "name a, misplaced_cr \r \rc, name d"
}

test "the end comes after the last byte" { expect token_from("a # b", 1).at == 5 }

test "the shapes of words and numbers" {
  expect is_word("_1") and is_word("rule") and not is_word(each("", "1a", "a-b", "é"))
  expect is_number("007") and not is_number(each("", "+1", "1a"))
}
