// The sheet of rejected lines that goes back to a branch.
import csv
import ./batch_file { Line }
import ./transfer { Problem }

pub fn sheet(rejected: [Line]) -> csv.Writer {
  // After the heading, each line gets one row, in order.
  claim csv.Writer.write_row.calls.size == 1 + rejected.size
  claim before csv.Writer.write_row(_, cells) {
    csv.Writer.write_row.calls.size == 0
      or (rejected.get(csv.Writer.write_row.calls.size - 1) is some(line)
        and cells.size == 4
        and cells[0] == "{line.number}"
        and cells[1] == line.text
        and cells[2] == line.verdict.name
        and cells[3] == line.problems.map(describe).join(" "))
  }

  // As :words, an uploaded line gets a ' wherever a spreadsheet would run it as a formula, or take
  // it for a number and drop its leading zeros or round it.
  var writer = csv.Writer.for_people(',', [:general, :words, :words, :words])
  writer.write_row(["line", "uploaded text", "verdict", "problems"])
  for line in rejected {
    problems = line.problems.map(describe).join(" ")
    writer.write_row(["{line.number}", line.text, line.verdict.name, problems])
  }

  writer
}

fn describe(problem: Problem) -> Text {
  claim if problem.field is :from { result.starts_with("The from account ") }
  claim if problem.field is :to { result.starts_with("The to account ") }
  claim if problem.expected_digit is some(digit) {
    result.ends_with("(expected check digit {digit}).")
  }

  subject = match problem.field {
    :line => "The line"
    :from => "The from account"
    :to => "The to account"
    :amount => "The amount"
  }

  fault = match problem.reason {
    :not_three_fields => "isn't three fields with commas between them"
    :not_nine_digits => "isn't nine digits"
    :not_an_amount => "isn't a number above zero with two decimal places"
    :wrong_check_digit => "fails its check"
    :remainder_ten => "can't be valid with any check digit"
  }

  digit = problem.expected_digit else return "{subject} {fault}."
  "{subject} {fault} (expected check digit {digit})."
}
