// The sheet of rejected lines that goes back to a branch.
import csv
import ./batch_file { Line }
import ./transfer { Problem }

pub fn sheet(rejected: [Line]) -> csv.Writer {
  // As :words, an uploaded line gets a ' wherever a spreadsheet would run it as a formula, or take
  // it for a number and drop its leading zeros or round it.
  var writer = csv.Writer.for_people(',', [:general, :words, :words, :words])
  writer.write_row(["line", "uploaded text", "verdict", "problems"])
  for line in rejected {
    problems = line.problems.map(describe).join(" ")
    writer.write_row(["{line.number}", line.text, line.verdict.name, problems])
  }

  writer
}

fn describe(problem: Problem) -> Text {
  subject = match problem.field {
    :line => "The line"
    :from => "The from account"
    :to => "The to account"
    :amount => "The amount"
  }

  fault = match problem.reason {
    :not_three_fields => "isn't three fields with commas between them"
    :not_nine_digits => "isn't nine digits"
    :not_an_amount => "isn't a number above zero with two decimal places"
    :wrong_check_digit => "fails its check"
    :remainder_ten => "can't be valid with any check digit"
  }

  digit = problem.expected_digit else return "{subject} {fault}."
  "{subject} {fault} (expected check digit {digit})."
}
