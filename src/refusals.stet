// The status, code and wording of each refusal that the routes for batches give.
import error
import ./batch
import ./batch_file
import ./confirmation
import ./correction

pub fn not_one_file() -> error.Error {
  error.bad_request("Send exactly one file.", code: "not_one_file")
}

pub fn unreadable(why: batch_file.Unreadable) -> error.Error {
  match why {
    :empty => error.bad_request("The file is empty.", code: "{why}")
    :not_text => error.bad_request("The file isn't UTF-8 text.", code: "{why}")
    :too_many_lines =>
      error.new(413, "The file has over {batch_file.max_lines} lines.", code: "{why}")
  }
}

pub fn uncorrectable(why: batch.Uncorrectable) -> error.Error {
  match why {
    :not_rejected => error.conflict("The batch has no rejected lines.", code: "{why}")
    :already_replaced => error.conflict("The batch has already been replaced.", code: "{why}")
    :too_many_corrections =>
      error.conflict("{batch.max_corrections} corrections have led to the batch.", code: "{why}")
  }
}

pub fn not_applied(why: correction.Refusal) -> error.Error {
  match why {
    :bad_correction(position) => error.bad_request(
      "The file's line {position} has to be the number of a rejected line that isn't named above it, a comma, and then drop or the new text.",
      code: "bad_correction",
    )
    :nothing_left => error.bad_request("Every line would be dropped.", code: "nothing_left")
    :too_large => error.new(
      413,
      "The corrected batch would be over {batch_file.max_bytes >> 20} MiB.",
      code: "too_large",
    )
  }
}

pub fn not_signed_off(why: batch.Refusal) -> error.Error {
  match why {
    :has_rejected_lines => error.conflict("The batch has rejected lines.", code: "{why}")
    :already_ready => error.conflict("The batch is already ready.", code: "{why}")
    :own_batch => error.forbidden("A second clerk has to sign off your batch.", code: "{why}")
  }
}

pub fn unconfirmed(why: confirmation.Needed) -> error.Error {
  match why {
    :numbers(position) => error.conflict(
      "The file's line {position} names a number that a different line had on an earlier sheet. Check the numbers against the newest sheet, and then send the file with ?numbers_confirmed=true.",
      code: "confirm_numbers",
    )
    :digits => error.conflict(
      "An expected digit was written into an account. Check the batch's changes, and then sign off with ?digits_confirmed=true.",
      code: "confirm_digits",
    )
    :repeat(ready) => error.conflict(
      "Batch {ready} has the same lines, and is already ready. To pay them again, sign off with ?repeat_confirmed=true.",
      code: "confirm_repeat",
    )
  }
}
