// Renames clerks through the server.
import keys
import sql
import tasks
import server/scenarios { Reply, TestClient, anonymous, kill, start, wait }
import server/test_db
import ./desk {
  add_clerk, administrator, corrected, credentials, first_password_of, good_line, is_refused,
  is_signed_in, new_batch, new_clerk, password_of, rename, request_change, saved_rows, sign_off,
  signed_in_with, try_sign_in, with_server,
}

with scenarios
with Keys, keys.KeyChecks = desk.server_keys()

const line: Str = "123456782,000000012,125.00"

fn is_taken(reply: Reply) -> Bool { is_refused(reply, 409, "name_taken") }

fn name_of(client: TestClient) -> Text { client.get("/session").text_at("name") }

test "a renamed clerk keeps her session and password, and signs in by her new name alone" {
  with_server(() => {
    (ann, password) = (new_clerk("ann"), password_of("ann"))
    reply = rename("ann", "ann.lee")
    expect reply.status() == 200 and reply.body == `{"name":"ann.lee"}`
    expect ann.get("/session").body == `{"name":"ann.lee","must_change_password":false}`

    by_old_name = try_sign_in("ann", password)
    expect by_old_name.status() == 401 and by_old_name.body == try_sign_in("nobody", password).body
    for name in ["ann.lee", "Ann.Lee"] {
      signing_in = try_sign_in(name, password)
      expect signing_in.status() == 204
      expect name_of(scenarios.as_user(name).with_login(signing_in)) == "ann.lee"
    }
  })
}

test "a batch shows the name that its clerk had then, and she can have an earlier one back" {
  with_server(() => {
    (ann, bo) = (new_clerk("ann"), new_clerk("bo"))
    (a, b) = (new_batch(ann, line), new_batch(bo, line))
    expect rename("ann", "ann.lee").status() == 200

    first = new_batch(ann, "oops")
    second = corrected(ann, first, "1,123456782,000000012,1.00")
    signed = sign_off(ann, b)
    expect signed.status() == 200
    expect signed.text_at("uploaded_by") == "bo" and signed.text_at("signed_off_by") == "ann.lee"
    expect [a, first, second].map(path => bo.get(path).text_at("batch.uploaded_by"))
      == ["ann", "ann.lee", "ann.lee"]

    before = bo.get("/batches").body
    expect rename("ann.lee", "ann").status() == 200
    expect try_sign_in("ann", password_of("ann")).status() == 204
    expect bo.get(b).text_at("batch.signed_off_by") == "ann.lee"
    expect bo.get("/batches").body == before
    expect is_taken(rename("bo", "ann.lee"))
  })
}

test "a rename gets the first refusal that applies, and then changes nothing" {
  with_server(() => {
    (_, bo, _) = (new_clerk("ann"), new_clerk("bo"), new_clerk("cy"))
    expect rename("ann", "ann.lee").status() == 200
    before = saved_rows()

    for name in ["cy", "ann.lee", "ann"] { expect is_taken(rename("bo", name)) }
    expect is_taken(add_clerk("ann")) and is_taken(add_clerk("ann.lee"))
    for name in ["ann", "nobody"] {
      for new_name in ["cy", "unused", name] { expect rename(name, new_name).status() == 404 }
    }

    for name in ["bo", "nobody"] {
      for odd in ["Bo", "", "a".repeat(65), "bo ", "(administrator)"] {
        expect rename(name, odd).status() == 400 and rename(odd, name).status() == 400
      }
    }

    for body in [`{"name":"bo"}`, `{"new_name":"rob"}`, `{"name":"bo","new_name":null}`] {
      expect administrator().post("/clerks/rename", body).status() == 400
    }

    expect rename("bo", "rob", by: bo).status() == 403
    expect rename("bo", "rob", by: anonymous()).status() == 401
    same = rename("bo", "bo")
    expect same.status() == 200 and same.body == `{"name":"bo"}`

    expect saved_rows() == before
    expect try_sign_in("bo", password_of("bo")).status() == 204
    expect rename("bo", "a".repeat(64)).status() == 200
  })
}

test "a clerk who still has her first password can be renamed, and still has to change it" {
  with_server(() => {
    (a, first) = (new_batch(new_clerk("ann"), line), first_password_of("dii"))
    expect add_clerk("dii").status() == 201 and rename("dii", "di").status() == 200

    di = signed_in_with("di", first)
    expect di.get("/session").body == `{"name":"di","must_change_password":true}`
    expect is_refused(di.get(a), 403, "must_change_password")
    expect request_change(di, first, password_of("di")).status() == 204

    signed = sign_off(desk.signed_in("di"), a)
    expect signed.text_at("uploaded_by") == "ann" and signed.text_at("signed_off_by") == "di"
  })
}

test "sessions from before a rename and after it end each other" {
  with_server(() => {
    (before, password) = (new_clerk("ann"), password_of("ann"))
    expect rename("ann", "ann.lee").status() == 200
    after = signed_in_with("ann.lee", password)
    expect after.post("/session/end-others", credentials("ann.lee", password)).status() == 204
    expect is_signed_in(after) and not is_signed_in(before)

    expect rename("ann.lee", "annie").status() == 200
    latest = signed_in_with("annie", password)
    expect request_change(after, password, "a new password").status() == 204
    expect not is_signed_in(latest) and test_db.rows("select who from st_session").is_empty()
  })
}

test "a key that a clerk used stays used after a rename, which itself ignores keys" {
  with_server(() => {
    ann = new_clerk("ann").with_header("idempotency-key", "monday")
    keyed = administrator().with_header("idempotency-key", "monday")
    expect desk.upload(ann, line).status() == 201
    expect rename("ann", "ann.lee", by: keyed).status() == 200
    expect rename("ann", "ann.lee", by: keyed).status() == 404
    expect is_refused(desk.upload(ann, line), 409, "already_done")
  })
}

// ## Names as passwords

const maiden_name: Str = "rosalind.achebe"
const married_name: Str = "rosalind.okafor"

test "a new password can't be the present name, even one that came while it was arriving" {
  with_server(() => {
    (clerk, current) = (new_clerk(maiden_name), password_of(maiden_name))
    (overlapping, _) = tasks.all(
      () => request_change(clerk.with_slow_body(1.5s), current, married_name),
      () => {
        wait(100ms)
        expect rename(maiden_name, married_name).status() == 200
      },
    )

    expect is_refused(overlapping, 400, "bad_password")
    expect is_refused(request_change(clerk, current, "Rosalind.Okafor"), 400, "bad_password")
    expect request_change(clerk, current, maiden_name).status() == 204
    expect try_sign_in(married_name, maiden_name).status() == 204
  })
}

test "a clerk's name doesn't sign her in, even if she's renamed to the password that she chose" {
  chosen: Str = each(married_name, " Rosalind.Okafor")
  with_server(() => {
    expect request_change(new_clerk(maiden_name), password_of(maiden_name), chosen).status() == 204
    clerk = signed_in_with(maiden_name, chosen)

    // Neither the administrator nor a guesser learns that it's her password.
    expect rename(maiden_name, married_name).status() == 200
    refused = try_sign_in(married_name, chosen)
    expect refused.status() == 401 and refused.body == try_sign_in(married_name, "a guess").body
    form = "name={married_name}&password={chosen.percent_encode()}"
    expect anonymous().post("/session", form, :form).status() == 401

    // There are two ways out.
    expect rename(married_name, maiden_name).status() == 200
    expect try_sign_in(maiden_name, chosen).status() == 204
    expect rename(maiden_name, married_name).status() == 200
    expect request_change(clerk, chosen, "a new password").status() == 204
    expect try_sign_in(married_name, "a new password").status() == 204
  })
}

test "an open session still takes a password that has become the clerk's name" {
  with_server(() => {
    expect request_change(new_clerk("ros"), password_of("ros"), married_name).status() == 204
    (first, other) = (signed_in_with("ros", married_name), signed_in_with("ros", married_name))
    expect rename("ros", married_name).status() == 200
    expect try_sign_in(married_name, married_name).status() == 401

    expect first.post("/session/end-others", credentials(married_name, married_name)).status()
      == 204
    expect is_signed_in(first) and not is_signed_in(other)
  })
}

test "a first password doesn't sign a clerk in for as long as it's her name" {
  with_server(() => {
    expect administrator().post("/clerks", credentials("dii", "di.lawson")).status() == 201
    expect rename("dii", "di.lawson").status() == 200
    refused = try_sign_in("di.lawson", "di.lawson")
    expect refused.status() == 401 and refused.body == try_sign_in("di.lawson", "a guess").body

    expect rename("di.lawson", "di").status() == 200
    reply = try_sign_in("di", "di.lawson")
    expect reply.status() == 204
    expect scenarios.as_user("di").with_login(reply).get("/session").body
      == `{"name":"di","must_change_password":true}`
  })
}

// Each is long enough to be a password too.
const words: [Str] = ["di.lawson", "di.achebe", "di.okafor"]

test "a clerk's password signs them in just when it isn't their name, whoever chose it" {
  set_time_limit(5m)
  (word, is_first) = (each(words), each(true, false))
  password = each("{word}", word.upper_ascii(), " {word} ", word.replace("i", "\u{130}"))
  with_server(() => {
    if is_first {
      expect administrator().post("/clerks", credentials("dii", password)).status() == 201
    } else {
      expect request_change(new_clerk("dii"), password_of("dii"), password).status() == 204
    }

    var name: Str = "dii"
    for next in words + words {
      expect rename(name, next).status() == 200
      name = next

      status = if name == word { 401 } else { 204 }
      expect try_sign_in(name, password).status() == status
      expect try_sign_in(name.upper_ascii(), password).status() == status
      expect try_sign_in(" {name}", password).status() == 401
      form = "name={name}&password={password.percent_encode()}"
      expect anonymous().post("/session", form, :form).status() == status
    }
  })
}

// ## At the same time

test "of two renames and a new clerk who ask for one name at once, just one gets it" {
  set_time_limit(2m)

  // Adding a clerk hashes a password first, so the renames may be held back to meet it.
  delay = each(0s, 5ms, 20ms, 100ms)
  with_server(() => {
    names = ["bo", "cy"]
    clerks = names.map(name => new_clerk(name))
    replies = tasks.map_index(3, i => {
      if i == 2 { return add_clerk("sam") }
      wait(delay)
      rename(names[i], "sam")
    })

    expect replies.count(reply => reply.status() is 200 | 201) == 1
    expect replies.count(is_taken) == 2
    for i, clerk in clerks {
      expect name_of(clerk) == (if replies[i].status() == 200 { "sam" } else { names[i] })
    }
  })
}

test "of several renames of one clerk at once, one is made, and the other names stay free" {
  with_server(() => {
    ann = new_clerk("ann")
    statuses = tasks.map_index(4, i => rename("ann", "ann{i}").status())
    expect statuses.sorted() == [200, 404, 404, 404]
    for i, status in statuses {
      expect (name_of(ann) == "ann{i}") == (status == 200)
      expect is_taken(add_clerk("ann{i}")) == (status == 200)
    }
  })
}

test "two clerks can't swap names, even at once" {
  with_server(() => {
    names = ["ann", "bo"]
    for name in names { _ = add_clerk(name) }
    expect tasks.map_index(2, i => rename(names[i], names[1 - i])).all(is_taken)
  })
}

test "requests that are still arriving during a rename go by the new name" {
  with_server(() => {
    (ann, b) = (new_clerk("ann"), new_batch(new_clerk("bo"), line))
    slow = ann.with_slow_body(1.5s)
    paths = [b, "/batches/2"]  // The second is the one that she's about to upload.
    (signings, (uploaded, _)) = tasks.all(
      () => tasks.map_index(2, i => sign_off(slow, paths[i], body: "padding")),
      () => tasks.all(
        () => desk.upload(ann.with_slow_body(500ms), good_line),
        () => {
          wait(100ms)
          expect rename("ann", "ann.lee").status() == 200
        },
      ),
    )

    expect uploaded.text_at("batch.uploaded_by") == "ann.lee"
    expect signings[0].text_at("signed_off_by") == "ann.lee"
    expect is_refused(signings[1], 403, "own_batch")
  })
}

test "a rename is made whole or not at all, whatever fails" {
  set_time_limit(5m)
  with_server(() => {
    _ = add_clerk("ann")
    reply = simulate(() => rename("ann", "ann.lee"))
    found = test_db.rows("""
      select clerk.name, clerk_name.name from clerk join clerk_name on clerk_id = id order by 2
      """)
    is_renamed = found == [["ann.lee", "ann"], ["ann.lee", "ann.lee"]]
    expect is_renamed or found == [["ann", "ann"]]
    if reply.end is :status(status) and status < 500 { expect is_renamed == (status == 200) }
  })
}

// ## An upgraded database

// The build before renames wrote these rows, and gave out this cookie. The session's times are
// moved up to the scene's, which begins an hour after `now()`. No password matches a real hash in
// a scene, so she can't sign in again here.
const old_cookie: Str = "s=4236a11afd1ba5dc7c89ea5adcfe49e9"

const old_rows: [Sql] = [
  """
    insert into clerk values ('ann',
      '$argon2id$v=19$m=7168,t=5,p=1$YFZZq4xOUxdn93FlZRwTRQ$REkogjZ+cw7ZqZcjGaFjYhOL7fNPNBQ64K6cnJSjyVg',
      false)
    """,
  """
    insert into st_session (sum, who, stamp, seen, idle, ends) values (
      decode('22fc78874089dfc33d5623dcc06b8270340544d137a866f2f39ed5e735b4e1d5', 'hex'), 'ann',
      decode('2ee51f29f0148de78c3032647dfae6977d30fd4c226ef60144302483b5bb8854', 'hex'),
      now() + interval '1 hour', 900000, now() + interval '12 hours')
    """,
  """
    do $$ begin
      insert into batch (file_name, uploaded_by, line_count, rejected_count) values ('a.csv', 'ann', 1, 0);
      insert into batch_line values (1, 1, '123456782,000000012,125.00', 'accepted', '[]');
    end $$
    """,
]

test "a clerk who was signed in before the upgrade is renamed, and that outlasts a restart" {
  desk.with_upgrade(before: :renames, old_rows, () => {
    ann = scenarios.as_user("ann").with_header("cookie", old_cookie)
    expect name_of(ann) == "ann" and rename("ann", "ann.lee").status() == 200

    kill()
    start([])
    expect name_of(ann) == "ann.lee"
    expect ann.get("/batches/1").text_at("batch.uploaded_by") == "ann"
    expect is_taken(add_clerk("ann"))
    expect is_refused(sign_off(ann, "/batches/1"), 403, "own_batch")
  })
}
