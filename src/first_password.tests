import keys
import tasks
import server/scenarios { Reply, TestClient, kill, start, wait }
import server/test_db
import ./desk {
  administrator, credentials, first_password_of, good_line, is_signed_in, new_batch, new_clerk,
  newcomer, password_of, request_change, sign_off, signed_in_with, try_sign_in, with_server,
  write_directly,
}

with scenarios
with Keys, keys.KeyChecks = desk.server_keys()

fn is_told_to_change(reply: Reply) -> Bool {
  reply.status() == 403 and reply.text_at("code") == "must_change_password"
}

fn must_change(client: TestClient) -> Bool {
  client.get("/session").json_at("must_change_password") == "true"
}

fn try_batch_routes(client: TestClient, path: Str) -> List<Reply> {
  [
    client.get("/batches"),
    client.get(path),
    client.get("{path}/rejected.csv"),
    client.get("{path}/changes"),
    sign_off(client, path),
    desk.upload(client, good_line),
    desk.correct(client, path, "1,{good_line}"),
  ]
}

test "a new clerk reaches batches only once her password is her own" {
  with_server(() => {
    (name, first, own) = ("rosalind.achebe", "first password of ros", "caf\u{e9} au lait 42")
    line = "123456782,000000012,125.00"
    ann = new_clerk("ann")
    path = new_batch(ann, line)

    expect administrator().post("/clerks", credentials(name, first)).status() == 201
    early = signed_in_with(name, first)
    expect early.get("/session").body == `{"name":"rosalind.achebe","must_change_password":true}`

    for tried in [path, "/batches/999999"] {
      expect try_batch_routes(early, tried).all(is_told_to_change)
    }

    expect is_told_to_change(desk.upload(early.with_header("idempotency-key", "k1"), line))
    listed = ann.get("/batches")
    expect listed.int_at("items.size") == 1 and listed.text_at("items.0.status") == "accepted"

    for unsound in [name, "Rosalind.Achebe", first] {
      reply = request_change(early, first, unsound)
      expect reply.status() == 400 and reply.text_at("code") == "bad_password"
      expect must_change(early)
    }

    with_current = request_change(early, "not her password", first)
    with_other = request_change(early, "not her password", "green kettle on tuesday")
    expect with_current.status() == 403 and with_other.status() == 403
    expect with_current.body == with_other.body and must_change(early)

    second = signed_in_with(name, first)
    expect request_change(early, first, own).status() == 204
    expect not is_signed_in(early) and not is_signed_in(second)
    expect try_sign_in(name, first).status() == 401

    rosalind = signed_in_with(name, own)
    expect rosalind.get("/session").body
      == `{"name":"rosalind.achebe","must_change_password":false}`
    expect desk.upload(rosalind.with_header("idempotency-key", "k1"), line).status() == 201
    signed = sign_off(rosalind, path)
    expect signed.status() == 200
    expect signed.text_at("status") == "ready" and signed.text_at("signed_off_by") == name

    respelled = request_change(rosalind, own, "cafe\u{301} au lait 42")
    expect respelled.status() == 400 and respelled.text_at("code") == "bad_password"
    expect rosalind.get("/batches").status() == 200
  })
}

test "a newcomer is told to change their password before anything is said of their request" {
  with_server(() => {
    bo = newcomer("bo")
    expect try_batch_routes(bo, "/batches/not-a-number").all(is_told_to_change)
    expect is_told_to_change(bo.get("/batches?status=lost"))
    expect is_told_to_change(bo.post("/batches", good_line, :text))
    expect is_told_to_change(desk.upload(bo, ""))
    expect is_told_to_change(desk.upload(bo, ",".repeat(5 << 20)))
  })
}

test "a newcomer can end their other sessions and sign out, and is still a newcomer" {
  with_server(() => {
    first = first_password_of("bo")
    (here, there) = (newcomer("bo"), signed_in_with("bo", first))
    expect here.post("/session/end-others", credentials("bo", first)).status() == 204
    expect must_change(here) and not is_signed_in(there)
    expect here.delete("/session").status() == 204 and not is_signed_in(here)
    expect must_change(signed_in_with("bo", first))
  })
}

test "one clerk's change does nothing for another" {
  with_server(() => {
    (bo, ann) = (newcomer("bo"), new_clerk("ann"))
    expect must_change(bo) and not must_change(ann)
    expect bo.post("/clerks", credentials("cy", "a long password")).status() == 403
  })
}

test "a clerk who's signed in during the upgrade changes their password once, and keeps their work" {
  with_server(() => {
    (path, bo) = (new_batch(new_clerk("ann"), good_line), new_clerk("bo"))
    keyed = bo.with_header("idempotency-key", "monday")
    expect sign_off(keyed, path).status() == 200
    before = bo.get(path).body

    kill()

    // This takes the database back to how it was before changes were recorded.
    write_directly([
      "alter table clerk drop must_change_password",
      "delete from st_step where name = 'add_must_change_password'",
    ])
    start([])
    expect must_change(bo) and try_batch_routes(bo, path).all(is_told_to_change)
    expect is_told_to_change(sign_off(keyed, path))

    expect request_change(bo, password_of("bo"), "a new password").status() == 204
    later = signed_in_with("bo", "a new password")
    shown = later.get(path)
    expect shown.body == before
    expect shown.text_at("batch.status") == "ready" and shown.text_at("batch.signed_off_by") == "bo"

    kill()
    start([])
    expect not must_change(later) and later.get("/batches").status() == 200
    expect must_change(desk.signed_in("ann"))
  })
}

// ## During the change

fn change_first(client: TestClient) -> Reply {
  request_change(client, first_password_of("bo"), password_of("bo"))
}

fn expect_untouched() {
  expect test_db.rows("select uploaded_by, status from batch") == [["ann", "accepted"]]
}

test "requests that overlap the change don't reach a batch, however they fall" {
  set_time_limit(5m)
  body_time = each(0s, 30ms, 1.5s, 10s)
  with_server(() => {
    (path, bo) = (new_batch(new_clerk("ann"), good_line), newcomer("bo"))
    other = signed_in_with("bo", first_password_of("bo"))
    slow = other.with_slow_body(body_time)

    // Rounds begin every few milliseconds, from before the change until after it.
    (changed, rounds) = tasks.all(
      () => {
        wait(20ms)
        change_first(bo)
      },
      () => tasks.map_index(60, i => {
        wait(5ms * i)
        [desk.upload(slow, good_line), sign_off(slow, path, body: "padding"), other.get(path)]
      }),
    )

    expect changed.status() == 204
    expect rounds.all(
      replies => replies.all(reply => is_told_to_change(reply) or reply.status() == 401)
    )
    expect is_told_to_change(rounds[0][0]) and rounds[59][0].status() == 401
    expect_untouched()
  })
}

test "a first password's session doesn't reach a batch, whatever fails during the change" {
  set_time_limit(5m)
  with_server(() => {
    (path, bo) = (new_batch(new_clerk("ann"), good_line), newcomer("bo"))
    other = signed_in_with("bo", first_password_of("bo"))
    (changed, during) = simulate(
      () => tasks.all(
        () => change_first(bo),
        () => [other.get(path), sign_off(other, path), other.get(path)],
      )
    )

    expect during.all(reply => reply.end is not :status(200))
    expect try_batch_routes(other, path).all(reply => reply.end is not :status(200 | 201))
    expect_untouched()
    if changed.end is :status(204) {
      expect try_sign_in("bo", first_password_of("bo")).status() == 401
    }
  })
}

test "if the administrator and the clerk replace a first password at once, just one of them does" {
  with_server(() => {
    first = first_password_of("bo")
    (clients, chosen) =
      ([newcomer("bo"), signed_in_with("bo", first)], ["bo's own choice", "the administrator's"])
    statuses = tasks.map_index(2, i => request_change(clients[i], first, chosen[i]).status())
    expect statuses.count(status => status == 204) == 1
    for i, status in statuses {
      expect try_sign_in("bo", chosen[i]).status() == (if status == 204 { 204 } else { 401 })
    }
  })
}

// Ending the others stamps this session with the hash that its request's password matched.
test "a first password's session isn't renewed by ending the others with the second password" {
  with_server(() => {
    bo = newcomer("bo")
    other = signed_in_with("bo", first_password_of("bo"))
    slow = other.with_slow_body(1.5s)
    (renewal, _) = tasks.all(
      () => slow.post("/session/end-others", credentials("bo", password_of("bo"))),
      () => {
        // The new password is saved, but then the database fails to end the sessions.
        wait(100ms)
        write_directly([
          "create function fails() returns trigger language plpgsql as $$ begin raise 'down'; end $$",
          "create trigger fails before delete on st_session execute function fails()",
        ])
        expect change_first(bo).status() == 500
        write_directly(["drop function fails cascade"])
      },
    )

    expect other.get("/batches").status() == 401 and renewal.status() == 401
    expect desk.signed_in("bo").get("/batches").status() == 200
  })
}
