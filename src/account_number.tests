// 9×1 + 8×2 + 7×3 + 6×4 + 5×5 + 4×6 + 3×7 + 2×8 = 156, which leaves 2.
expect check("123456782") is :valid
expect check("123456789") == :wrong_check_digit(2)
expect check("000000012") is :valid

// 213456782 has the first two digits swapped, and 123456728 the last two.
expect check("213456782") == :wrong_check_digit(3)
expect check("123456728") == :wrong_check_digit(1)

test "no last digit saves a number whose remainder is ten" {
  expect check("00000005{each(0..10)}") is :remainder_ten
  expect check("00000005X") is :not_nine_digits
}

test "a number is exactly nine ASCII digits" {
  number =
    each("", "12", "1234567820", " 123456782", "1234-56782", "+23456782", "１２３４５６７８２")
  expect check(number) is :not_nine_digits
}
