const hex_key = "ab".repeat(32)

test "a roster may have comments and blank lines" {
  stations = parse("# The north ridge\n\n7 {hex_key}  # the col\r\n4294967295 {hex_key}")
  expect stations.key(7)?.bytes == List.filled(32, u8(0xab))
  expect stations.key(4294967295) is not none
  expect stations.key(8) is none
}

test "a line that isn't a number and a whole key is refused" {
  line = each("7", "7 abab", "-1 {hex_key}", "4294967296 {hex_key}", "7 {hex_key} 8")
  expect parse("# The north ridge\n{line}") fails :bad_line(2)
}

expect parse("7 {hex_key}\n7 {hex_key}") fails :listed_twice(7)

test "a key has the id that data folders know it by, however it's spelled" {
  spelling = each(hex_key, hex_key.upper_ascii())
  expect parse("7 {spelling}").key(7)?.id() == 0xecc58cff3a65d71e
}
