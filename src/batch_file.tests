const good: Str = "123456782,000000012,5.00"

test "each line gets its number and its verdict, even a blank one" {
  lines = read("{good}\n\n213456782,000000012,5.00\n{good}")
  expect lines.map(line => line.number) == [1, 2, 3, 4]
  expect lines.map(line => line.verdict) == [:accepted, :malformed, :bad_check_digit, :accepted]
}

test "line endings and a byte-order mark aren't part of a line" {
  file = "{each("", "\u{feff}")}{good}{each("\n", "\r\n")}{good}{each("", "\n", "\r\n")}"
  expect read(file).map(line => line.text) == [good, good]
}

test "a line's text is kept as it is" {
  line = each(" 000000012 ,12,5", "=1+1", "１２３,\t\"'", "a\rb")
  expect read(line).map(judged => judged.text) == [line]
}

expect read("") fails :empty
expect read("\u{feff}") fails :empty
expect read(concat([good, [0xe9]])) fails :not_text
expect read(concat([good, [0]])) fails :not_text

test "a file can have up to 100,000 lines" {
  expect read("\n".repeat(100_000)).size == 100_000
  expect read("\n".repeat(100_001)) fails :too_many_lines
}
