import json
import keys
import tasks
import server/scenarios { Reply, TestClient, anonymous, as_user }
import server/test_db
import server/two_worlds
import ./desk {
  add_clerk, administrator, credentials, is_signed_in, new_clerk, password_of, try_sign_in,
  with_server,
}

with scenarios
with Keys, keys.KeyChecks = desk.server_keys()

test "only the administrator adds clerks" {
  with_server(() => {
    body = credentials("ann", "a long password")
    guesser = as_user("guesser").with_header("authorization", "Bearer a guess at the token")
    expect anonymous().post("/clerks", body).status() == 401
    expect guesser.post("/clerks", body).status() == 401

    added = administrator().post("/clerks", body)
    expect added.status() == 201 and added.text_at("name") == "ann"
  })
}

test "a clerk needs a plain name and a sound password" {
  with_server(() => {
    for name in ["", "Ann", "ann ", "änn", "(administrator)", "a".repeat(65)] {
      expect add_clerk(name).status() == 400
    }

    for password in ["short", "iloveyou"] {
      expect administrator().post("/clerks", credentials("ann", password)).status() == 400
    }

    expect test_db.rows("select name from clerk").is_empty()
  })
}

test "a name is given out once, even if it's asked for twice at once" {
  with_server(() => {
    expect tasks.map_index(2, _ => add_clerk("ann").status()).sorted() == [201, 409]
  })
}

fn request_change(client: TestClient, old_password: Str, new_password: Str) -> Reply {
  body = json.object().put("old_password", old_password).put("new_password", new_password)
  client.put("/password", body.finish())
}

fn try_change(client: TestClient, old_password: Str, new_password: Str) -> Int {
  request_change(client, old_password, new_password).status()
}

test "a new password ends the old one, and all of that clerk's sessions" {
  with_server(() => {
    (ann, left_open, bo) = (new_clerk("ann"), desk.signed_in("ann"), new_clerk("bo"))
    expect try_change(ann, "a wrong password", "a new password") == 403
    expect try_change(ann, password_of("ann"), "short") == 400
    expect try_change(ann, password_of("ann"), "a new password") == 204

    expect not is_signed_in(ann) and not is_signed_in(left_open) and is_signed_in(bo)
    expect try_sign_in("ann", password_of("ann")).status() == 401
    expect try_sign_in("ann", "a new password").status() == 204
  })
}

// Whoever learned it could sign off their own batch in that clerk's name.
test "no reply to anyone else depends on the password that a clerk chose" {
  set_time_limit(5m)

  // Signing in with the right password is meant to tell, so the scene tries a wrong one itself.
  two_worlds.run(with_server, except: ["POST /session"], worlds => {
    (ann, bo) = (new_clerk("ann"), new_clerk("bo"))
    path = desk.new_batch(ann, desk.good_line)
    _ = worlds.secretly_either(
      owner: ann,
      outsiders: [bo, administrator(), anonymous()],
      () => request_change(ann, password_of("ann"), "a new password"),
      () => request_change(ann, password_of("ann"), "quite another, and a longer one"),
    )

    // Ann herself can tell which it was. A refusal takes longer, so even out the clocks afterward.
    later = Clock.now() + 10s
    _ = ann.post("/session", credentials("ann", "a new password"))
    scenarios.wait(later - Clock.now())

    expect try_sign_in("ann", "a guess at it").status() == 401
    for (outsider, status) in [(bo, 403), (administrator(), 403), (anonymous(), 401)] {
      expect outsider.post("/session/end-others", `{"password": "a new password"}`).status()
        == status
    }

    expect add_clerk("ann").status() == 409
    expect bo.post("{path}/sign-off", "").status() == 200
  })
}

// ## What a new password may be

fn is_bad_password(reply: Reply) -> Bool {
  reply.status() == 400 and reply.text_at("code") == "bad_password"
}

test "a clerk can't change their password to their name" {
  with_server(() => {
    name = "rosalind.achebe"
    rosalind = new_clerk(name)
    for guess in [name, "Rosalind.Achebe"] {
      expect is_bad_password(request_change(rosalind, password_of(name), guess))
      expect try_sign_in(name, guess).status() == 401
    }

    expect is_signed_in(rosalind) and try_sign_in(name, password_of(name)).status() == 204
  })
}
