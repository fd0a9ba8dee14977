// The office's account numbers, which are eight digits and then a check digit.
must not panic

pub type Digit = Int where 0 <= it <= 9

// No case holds text, so a check can't hand back a corrected number.
pub type Check = valid | not_nine_digits | wrong_check_digit(expected: Digit) | remainder_ten

// A swap is caught because neighboring weights differ modulo 11. That includes the check digit,
// which in effect has the weight 10.
const weights: [u8; 8] = [9, 8, 7, 6, 5, 4, 3, 2]

pub fn check(number: [u8]) -> Check {
  claim (result is :not_nine_digits) == not is_nine_digits(number)
  claim (result is :valid) == is_valid(number)
  claim (result is :remainder_ten) == (is_nine_digits(number) and remainder(number) == 10)
  claim if result is :wrong_check_digit(expected) { expected == remainder(number) }

  if number.size != 9 or not number.all(byte => byte.is_digit()) { return :not_nine_digits }

  var sum = 0
  for at, weight in weights { sum += Int(weight) * Int(number[at] - '0') }

  expected = Digit.of(sum % 11) else return :remainder_ten
  if Int(number[8] - '0') == expected { :valid } else { :wrong_check_digit(expected) }
}

// ## The scheme, stated apart from the code

pub spec fn is_nine_digits(number: [u8]) -> Bool {
  number.size == 9 and every byte in number { '0' <= byte <= '9' }
}

spec fn digit(number: [u8], at: Int) -> Int { Int(number.get(at) else '0') - '0' }

spec fn weighted_sum(number: [u8]) -> Int {
  left = 9 * digit(number, 0) + 8 * digit(number, 1) + 7 * digit(number, 2) + 6 * digit(number, 3)
  right = 5 * digit(number, 4) + 4 * digit(number, 5) + 3 * digit(number, 6) + 2 * digit(number, 7)
  left + right
}

pub spec fn remainder(number: [u8]) -> Int { weighted_sum(number) % 11 }

pub spec fn is_valid(number: [u8]) -> Bool {
  is_nine_digits(number) and digit(number, 8) == remainder(number)
}

// ## What must never be accepted

pub proof fn remainder_ten_is_never_valid(first_eight: [u8], last: u8) {
  require first_eight.size == 8 and remainder(first_eight) == 10
  claim check(first_eight + [last]) is not :valid
}

pub proof fn a_swap_is_caught(number: [u8], swapped: [u8], at: Int) {
  require check(number) is :valid
  require 0 <= at < number.size - 1 and number[at] != number[at + 1]
  require swapped == number[..at] + [number[at + 1], number[at]] + number[at + 2..]
  claim check(swapped) is not :valid

  // Weights fall by one at each place, so a swap among the first eight moves the sum by 1 to 9.
  spec gap = digit(number, at + 1) - digit(number, at)
  spec change = if at < 7 { gap } else { 2 * gap }
  prove weighted_sum(swapped) == weighted_sum(number) + change
}

pub proof fn a_mistyped_digit_is_caught(number: [u8], mistyped: [u8], at: Int, typed: u8) {
  require check(number) is :valid
  require 0 <= at < number.size and typed != number[at]
  require mistyped == number[..at] + [typed] + number[at + 1..]
  claim check(mistyped) is not :valid

  // 11 is prime, so it never divides a weight times the difference between two digits.
  if typed.is_digit() and at < 8 {
    spec change = (9 - at) * (digit(mistyped, at) - digit(number, at))
    prove weighted_sum(mistyped) == weighted_sum(number) + change by { cases at }
    prove change % 11 != 0
  }
}
