// The route that uploads a batch file.
import multipart
import server/db { Tx }
import server/http { Created }
import ./access { Clerk }
import ./batch_file
import ./refusals
import ./storage { Report }

pub fn upload_batch(clerk: Clerk, edit tx: Tx, form: multipart.Form) -> Created<Report> {
  // The reply has the uploaded file's own lines, and those are what's sent to the database.
  claim if succeeds {
    form.files is [sent]
      and sent.content.utf8() is some(text)
      and batch_file.are_judged(result.value.lines, text.lines())
  }

  claim if succeeds { storage.add_batch returned result.value }

  file = only_file(form)
  lines = batch_file.read(file.content) catch e { fail refusals.unreadable(e) }
  Created(storage.add_batch(edit tx, clerk, file.header.client_file_name, lines, origin: none))
}

// A second file is refused, so that nobody takes it to have been checked.
pub fn only_file(form: multipart.Form) -> read multipart.UploadedFile {
  if form.files.size != 1 { fail refusals.not_one_file() }
  form.files[0]
}
