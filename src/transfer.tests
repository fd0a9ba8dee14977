fn verdict_on(line: Str) -> Verdict { verdict(problems(line)) }

test "a line with two valid accounts and an amount is accepted" {
  amount = each("0.01", "125.00", "007.50", "99999999999999999999999.99")
  expect verdict_on("123456782,000000012,{amount}") is :accepted
}

test "a bad check digit comes with the digit that was expected, for each account" {
  line = "213456782,000000019,5.00"
  expect verdict_on(line) is :bad_check_digit
  expect problems(line) == [
    Problem { field: :from, reason: :wrong_check_digit, expected_digit: 3 },
    Problem { field: :to, reason: :wrong_check_digit, expected_digit: 2 },
  ]
}

test "remainder ten is a bad check digit, and no digit is expected" {
  line = "123456782,00000005{each(0..10)},5.00"
  expect verdict_on(line) is :bad_check_digit
  expect problems(line) == [Problem { field: :to, reason: :remainder_ten }]
}

test "a line has three fields" {
  line = each("", "123456782,000000012", "123456782,000000012,1,000.00", "123456782;000000012;1.00")
  expect verdict_on(line) is :malformed
  expect problems(line) == [Problem { field: :line, reason: :not_three_fields }]
}

test "an account number isn't trimmed, unquoted or padded" {
  line = "{each(" 123456782", "123456782 ", `"123456782"`, "12", "")},000000012,5.00"
  expect verdict_on(line) is :malformed
  expect problems(line) == [Problem { field: :from, reason: :not_nine_digits }]
}

test "an amount is above zero, with two decimal places" {
  amount =
    each("", "5", "5.", "5.0", "5.000", ".50", "0.00", "-5.00", "+5.00", "5.00 ", "5..0", "1e3.00")
  line = "123456782,000000012,{amount}"
  expect verdict_on(line) is :malformed
  expect problems(line) == [Problem { field: :amount, reason: :not_an_amount }]
}

test "a malformed line still reports its bad check digit" {
  line = "123456789,000000012,five"
  expect verdict_on(line) is :malformed
  expect problems(line).map(problem => problem.reason) == [:wrong_check_digit, :not_an_amount]
}
