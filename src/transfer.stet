// Judges one line of a batch file, which should be `from,to,amount`.
must only panic explicitly

import json { Json }
import sql { Row }
import ./account_number { Digit }

pub type Verdict = accepted | malformed | bad_check_digit
pub Verdict is Json
pub Verdict is Row

pub type Field = line | from | to | amount

pub table Reason    | is_malformed: Bool {
  not_three_fields  | true
  not_nine_digits   | true
  not_an_amount     | true
  wrong_check_digit | false
  remainder_ten     | false
}

// This holds no text, so it can't suggest another account number.
pub data Problem is Json { field: Field, reason: Reason, expected_digit: Digit? = none }

pub data Fields { from: Str, to: Str, amount: Str }

// Returns none unless the line has exactly three fields.
pub fn split(line: Str) -> Fields? {
  claim match result {
    some(found) => line.bytes.parts(',') == [found.from.bytes, found.to.bytes, found.amount.bytes]
    none => line.bytes.parts(',').size != 3
  }

  (from, rest) = line.cut(',')
  (to, last) = (try rest).cut(',')
  amount = try last
  if amount.has(',') { none } else { Fields { from, to, amount } }
}

// Returns all that's wrong with the line, so that the branch can mend it in one go.
pub fn problems(line: Str) -> List<Problem> {
  claim result.is_empty() == is_sound(line)
  claim result == problems_of(line)
  claim result.any(problem => problem.reason.is_malformed) == not is_well_formed(line)

  Fields { from, to, amount } = split(line) else return wrong_shape()

  var found = List<Problem>()
  if account_problem(:from, from) is some(problem) { found.push(problem) }
  if account_problem(:to, to) is some(problem) { found.push(problem) }
  if not is_amount(amount) {
    found.push(Problem { field: :amount, reason: :not_an_amount })
  }

  found
}

pub fn verdict(found: [Problem]) -> Verdict {
  claim (result is :accepted) == found.is_empty()
  claim (result is :malformed) == found.any(problem => problem.reason.is_malformed)

  if found.is_empty() { return :accepted }
  if found.any(problem => problem.reason.is_malformed) { :malformed } else { :bad_check_digit }
}

fn wrong_shape() -> List<Problem> { [Problem { field: :line, reason: :not_three_fields }] }

fn account_problem(field: Field, number: Str) -> Problem? {
  match account_number.check(number) {
    :valid => none
    :not_nine_digits => Problem { field, reason: :not_nine_digits }
    :remainder_ten => Problem { field, reason: :remainder_ten }
    :wrong_check_digit(digit) => Problem {
      field,
      reason: :wrong_check_digit,
      expected_digit: digit,
    }
  }
}

// Both decimal places are required, so a file that's cut off inside an amount doesn't pass.
fn is_amount(text: [u8]) -> Bool {
  claim result == is_sound_amount(text)

  (units, fraction) = text.cut('.')
  cents = fraction else return false
  is_digits(units) and is_digits(cents) and cents.size == 2 and text.any(byte => byte is '1'..='9')
}

fn is_digits(text: [u8]) -> Bool { not text.is_empty() and text.all(byte => byte.is_digit()) }

// ## The rules for a line, stated apart from the code

pub spec fn verdict_of(line: [u8]) -> Verdict {
  if is_sound(line) {
    :accepted
  } else if is_well_formed(line) {
    :bad_check_digit
  } else {
    :malformed
  }
}

// What a line looks like, whatever its check digits are. It's stated by position and not by
// splitting it.
spec fn is_well_formed(line: [u8]) -> Bool {
  line.size >= 20
    and account_number.is_nine_digits(line[..9])
    and line[9] == ','
    and account_number.is_nine_digits(line[10..19])
    and line[19] == ','
    and is_sound_amount(line[20..])
}

spec fn is_sound(line: [u8]) -> Bool {
  is_well_formed(line)
    and account_number.is_valid(line[..9])
    and account_number.is_valid(line[10..19])
}

// The third byte from the end is a point, and the rest are digits, which aren't all zeros.
spec fn is_sound_amount(text: [u8]) -> Bool {
  text.size >= 4
    and every at, byte in text {
      if at == text.size - 3 { byte == '.' } else { '0' <= byte <= '9' }
    }
    and any byte in text { '1' <= byte <= '9' }
}

// All that a clerk is told about a line, from left to right.
pub spec fn problems_of(line: [u8]) -> [Problem] {
  [from, to, amount] =
    line.parts(',') else return [Problem { field: :line, reason: :not_three_fields }]

  accounts = problems_of_account(:from, from) + problems_of_account(:to, to)
  if is_sound_amount(amount) { return accounts }
  accounts + [Problem { field: :amount, reason: :not_an_amount }]
}

spec fn problems_of_account(field: Field, number: [u8]) -> [Problem] {
  if account_number.is_valid(number) { return [] }
  if not account_number.is_nine_digits(number) {
    return [Problem { field, reason: :not_nine_digits }]
  }

  match Digit.of(account_number.remainder(number)) {
    some(digit) => [Problem { field, reason: :wrong_check_digit, expected_digit: digit }]
    none => [Problem { field, reason: :remainder_ten }]
  }
}

// ## What a clerk must never be told

// The branch isn't sent to look at a good account, and a digit that it's given does fit the
// account.
pub proof fn a_blamed_account_is_at_fault(line: Str, problem: Problem, number: [u8]) {
  require problems(line).has(problem)
  require line.parts(',') is [from, to, _]
    and ((problem.field is :from and number == from) or (problem.field is :to and number == to))
  claim not account_number.is_valid(number)
  claim if problem.expected_digit is some(digit) {
    number.size == 9 and account_number.is_valid(number[..8] + [u8('0' + digit)])
  }
}
