// Compares the server with a plain model, over generated renames, uploads and sign-offs. The model
// knows a clerk by their number, and uses none of the server's code.
import keys
import server/scenarios
import ./desk { is_refused, new_clerk, sign_off, with_server }

with scenarios
with Keys, keys.KeyChecks = desk.server_keys()

// There are few, so that a name is often asked for again. The first two are the clerks' at the
// start.
type Name = ann | bo | cy | di
type Who = Int where 0 <= it <= 1

// Each of the last two is done to the newest batch.
type Step = rename(Who, to: Name) | upload(Who, is_good: Bool) | correct(Who) | sign_off(Who)
type Steps = List<Step> where it.size <= 12

data Upload { path: Text, uploaded_by: Name, took_part: List<Who>, is_good: Bool, signer: Name? }

test "renames, and the names on batches, agree with a plain model" (steps: Steps) {
  set_time_limit(5m)
  with_server(() => {
    var names: List<Name> = [:ann, :bo], uploads = List<Upload>()
    var holders = Map.of_pairs([("ann", 0), ("bo", 1)])
    clerks = [new_clerk("ann"), new_clerk("bo")]

    for at, step in [Step.upload(0, is_good: false)] + steps {
      good_line = desk.paying(at + 1)
      match step {
        :rename(who, to) => {
          reply = desk.rename(names[who].name, to.name)
          if holders.get_or_insert(to.name, who) == who {
            expect reply.status() == 200
            names[who] = to
          } else {
            expect is_refused(reply, 409, "name_taken")
          }
        }
        :upload(who, is_good) => {
          path = desk.new_batch(clerks[who], if is_good { good_line } else { "oops" })
          uploads.push(Upload {
            path,
            uploaded_by: names[who],
            took_part: [who],
            is_good,
            signer: none,
          })
        }
        :correct(who) => {
          newest = copy uploads[uploads.size - 1]
          if newest.is_good { continue }
          uploads.push(Upload {
            path: desk.corrected(clerks[who], newest.path, "1,{good_line}"),
            uploaded_by: names[who],
            took_part: newest.took_part + [who],
            is_good: true,
            signer: none,
          })
        }
        :sign_off(who) => {
          edit newest = uploads[uploads.size - 1]
          if not newest.is_good or newest.signer is not none { continue }
          reply = sign_off(clerks[who], newest.path)
          if newest.took_part.has(who) {
            expect is_refused(reply, 403, "own_batch")
          } else {
            expect reply.status() == 200
            newest.signer = names[who]
          }
        }
      }
    }

    for who, name in names {
      expect clerks[who].get("/session").text_at("name") == name.name
    }

    for upload in uploads {
      shown = clerks[0].get(upload.path)
      expect shown.text_at("batch.uploaded_by") == upload.uploaded_by.name
      expect shown.contains("signed_off_by") == (upload.signer is not none)
      if upload.signer is some(name) { expect shown.text_at("batch.signed_off_by") == name.name }
    }
  })
}
