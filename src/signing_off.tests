// Signs off batches through the server.
import keys
import tasks
import server/scenarios { anonymous }
import ./desk {
  administrator, good_line, new_batch, new_clerk, sign_off, signed_in, status_of, with_server,
}

with scenarios
with Keys, keys.KeyChecks = desk.server_keys()

test "a second clerk marks an accepted batch ready, and no other" {
  with_server(() => {
    (ann, bo) = (new_clerk("ann"), new_clerk("bo"))
    (path, other) = (new_batch(ann, good_line), new_batch(ann, good_line))
    expect status_of(ann, path) == "accepted"

    reply = sign_off(bo, path)
    expect reply.status() == 200 and reply.text_at("signed_off_by") == "bo"
    expect status_of(ann, path) == "ready" and status_of(ann, other) == "accepted"
    expect sign_off(bo, path).text_at("code") == "already_ready"
    expect sign_off(bo, "/batches/999").status() == 404
  })
}

test "the uploader can't sign off from any session, and nor can someone who isn't a clerk" {
  with_server(() => {
    ann = new_clerk("ann")
    path = new_batch(ann, good_line)
    shouting = scenarios.as_user("ANN").with_login(desk.try_sign_in("ANN", desk.password_of("ann")))
    for client in [ann, signed_in("ann"), shouting] {
      reply = sign_off(client, path)
      expect reply.status() == 403 and reply.text_at("code") == "own_batch"
    }

    expect sign_off(administrator(), path).status() == 403
    expect sign_off(anonymous(), path).status() == 401
    expect status_of(ann, path) == "accepted"
  })
}

test "a batch with one rejected line can't be signed off" {
  with_server(() => {
    (ann, bo) = (new_clerk("ann"), new_clerk("bo"))
    for line in ["123456789,000000012,5.00", "000000050,000000012,5.00", "a malformed line"] {
      path = new_batch(ann, "{good_line}\n{line}")
      reply = sign_off(bo, path)
      expect reply.status() == 409 and reply.text_at("code") == "has_rejected_lines"
      expect status_of(bo, path) == "rejected"
    }
  })
}

test "a sign-off can be repeated under its key, but the key can't sign off another batch" {
  with_server(() => {
    (ann, bo) = (new_clerk("ann"), new_clerk("bo").with_header("idempotency-key", "monday"))
    (x, y) = (new_batch(ann, desk.paying(34)), new_batch(ann, desk.paying(35)))
    for _ in 0..2 { expect sign_off(bo, x).status() == 200 }
    expect desk.is_refused(sign_off(bo, y), 409, "key_reused")
    expect status_of(ann, y) == "accepted"
  })
}

test "when the uploader and two others sign off at once, one of the others gets it" {
  with_server(() => {
    clerks = [new_clerk("ann"), new_clerk("bo"), new_clerk("cy")]
    path = new_batch(clerks[0], good_line)
    statuses = tasks.map_index(3, i => sign_off(clerks[i], path).status())
    expect statuses[0] is 403 | 409 and statuses[1..].sorted() == [200, 409]

    winner = if statuses[1] == 200 { "bo" } else { "cy" }
    expect clerks[0].get(path).text_at("batch.signed_off_by") == winner
  })
}

test "clerks who upload and sign off at once all succeed" {
  with_server(() => {
    clerks = [new_clerk("ann"), new_clerk("bo"), new_clerk("cy"), new_clerk("di")]
    paths = tasks.map_index(4, i => {
      path = new_batch(clerks[i], "{good_line}\n".repeat(i + 1))
      expect sign_off(clerks[(i + 1) % 4], path).status() == 200
      path
    })

    for i, path in paths {
      shown = clerks[i].get(path)
      expect shown.text_at("batch.status") == "ready" and shown.int_at("lines.size") == i + 1
    }
  })
}
