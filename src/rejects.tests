import keys
import server/scenarios { anonymous }
import ./desk { good_line, new_batch, new_clerk, with_server }

// Returns the cell that a rejected line with this text gets.
fn cell_for(text: Str) -> Text {
  var writer = sheet([Line { number: 1, text, verdict: :malformed, problems: [] }])
  csv.rows(writer.take_text(), ',')[1][1]
}

expect cell_for("000000019,000000012,500.00") == "'000000019,000000012,500.00"
expect cell_for("=1+1,=2") == "'=1+1,'=2"

test "taking off the spreadsheet's marks gives back the uploaded text" (text: Text) {
  expect csv.unescape_formula(cell_for(text)) == text
}

test "the sheet has just that batch's rejected lines, in order, and why"
    with scenarios, Keys, keys.KeyChecks = desk.server_keys() {
  with_server(() => {
    ann = new_clerk("ann")
    path = new_batch(ann, "213456782,000000050,7.25\n{good_line}\nno fields\n12,000000012,five")
    clean = new_batch(ann, good_line)

    reply = ann.get("{path}/rejected.csv")
    expect reply.header("content-type") == "text/csv; charset=utf-8"
    expect reply.header("content-disposition").contains("batch-1-rejected.csv")
    expect csv.rows(reply.body, ',').map(row => row.join("|")) == [
      "line|uploaded text|verdict|problems",
      "1|'213456782,000000050,7.25|bad_check_digit|The from account fails its check (expected check digit 3). The to account can't be valid with any check digit.",
      "3|no fields|malformed|The line isn't three fields with commas between them.",
      "4|12,000000012,five|malformed|The from account isn't nine digits. The amount isn't a number above zero with two decimal places.",
    ]

    expect csv.rows(ann.get("{clean}/rejected.csv").body, ',').size == 1
    expect ann.get("/batches/999/rejected.csv").status() == 404
    expect anonymous().get("{path}/rejected.csv").status() == 401
  })
}
