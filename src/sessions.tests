import json
import keys
import tasks
import server/scenarios { TestClient, anonymous, kill, start, wait }
import server/test_db
import ./desk {
  administrator, good_line, is_signed_in, new_clerk, saved_rows, sign_off, signed_in,
  stored_batch_count, try_sign_in, with_server,
}

with scenarios
with Keys, keys.KeyChecks = desk.server_keys()

test "a clerk signs in with their own password" {
  with_server(() => {
    expect new_clerk("ann").get("/session").text_at("name") == "ann"
    expect try_sign_in("Ann", desk.password_of("ann")).status() == 204
    expect try_sign_in("ann", "a wrong password").status() == 401
    expect try_sign_in("bo", desk.password_of("ann")).status() == 401
    expect not is_signed_in(anonymous())
  })
}

test "a clerk isn't the administrator, and the administrator isn't a clerk" {
  with_server(() => {
    expect new_clerk("ann").post("/clerks", desk.credentials("bo", "a long password")).status()
      == 403
    expect administrator().get("/session").status() == 403
  })
}

test "signing out ends that session alone" {
  with_server(() => {
    (here, there) = (new_clerk("ann"), signed_in("ann"))
    expect here.delete("/session").status() == 204
    expect not is_signed_in(here) and is_signed_in(there)
  })
}

test "a session ends after 15 idle minutes, while one that's in use goes on" {
  with_server(() => {
    (busy, idle) = (new_clerk("ann"), signed_in("ann"))
    wait(14m + 50s)
    expect is_signed_in(busy)
    wait(20s)
    expect is_signed_in(busy) and not is_signed_in(idle)
    wait(15m + 10s)
    expect not is_signed_in(busy)
  })
}

// The library records a session's use at most once a minute.
test "a session lasts 14 to 15 minutes after its last use, whenever that was" {
  last_use = each(1s, 30s, 59s, 61s, 10m)
  with_server(() => {
    (early, late) = (new_clerk("ann"), signed_in("ann"))
    wait(last_use)
    expect is_signed_in(early) and is_signed_in(late)
    wait(14m)
    expect is_signed_in(early)
    wait(1m + 1s)
    expect not is_signed_in(late)
  })
}

test "a session ends after 12 hours, however busy it is" {
  with_server(() => {
    ann = new_clerk("ann")
    for _ in 0..71 {
      scenarios.move_clock(10m)
      expect is_signed_in(ann)
    }

    scenarios.move_clock(11m)
    expect not is_signed_in(ann)
  })
}

test "a clerk's 21st session ends one other, and not one that was just used" {
  with_server(() => {
    (first, others) = (new_clerk("di"), List.filled_by(19, _ => signed_in("di")))
    wait(2m)
    expect is_signed_in(first)

    newest = signed_in("di")
    expect is_signed_in(first) and is_signed_in(newest)
    expect others.map(is_signed_in).count(is_live => not is_live) == 1
  })
}

test "a session outlasts a restart" {
  with_server(() => {
    ann = new_clerk("ann")
    kill()
    start([])
    expect is_signed_in(ann)
  })
}

test "no session outlasts a start on a database that's marked as a copy" {
  with_server(() => {
    ann = new_clerk("ann")
    kill()
    desk.write_directly(["update st_origin set is_copy = true"])
    start([])
    expect not is_signed_in(ann) and is_signed_in(signed_in("ann"))
  })
}

test "while the database is down nobody gets in, and nobody is signed out" {
  with_server(() => {
    ann = new_clerk("ann")
    scenarios.set_peer("sql", :down)
    expect ann.get("/session").status() == 503
    expect try_sign_in("ann", desk.password_of("ann")).status() == 503

    scenarios.set_peer("sql", :ok)
    wait(10s)
    expect is_signed_in(ann)
  })
}

fn end_others_from(client: TestClient, password: Str = "the password of ann") -> Int {
  client.post("/session/end-others", json.object().put("password", password).finish()).status()
}

test "a clerk ends their other sessions, and nobody else's" {
  with_server(() => {
    (here, left_open, bo) =
      (new_clerk("ann"), [signed_in("ann"), signed_in("ann")], new_clerk("bo"))
    expect end_others_from(here) == 204
    expect is_signed_in(here) and is_signed_in(bo)
    expect left_open.all(client => not is_signed_in(client))
  })
}

test "whoever finds an abandoned session can't end the clerk's others" {
  with_server(() => {
    (ann, finder) = (new_clerk("ann"), signed_in("ann"))
    expect end_others_from(finder, "a wrong password") == 403
    expect is_signed_in(ann)
  })
}

test "if wrong passwords keep a clerk from ending her other sessions, a new password ends them" {
  with_server(() => {
    (ann, finder) = (new_clerk("ann"), signed_in("ann"))
    until = Clock.now() + 2m
    _ = tasks.map_index(9, i => if i > 0 {
      while Clock.now() < until and end_others_from(finder, "a wrong password") != 401 {
        wait(100ms)
      }
    } else {
      wait(1m)
      expect end_others_from(ann) == 429 and is_signed_in(finder)
      expect ann.put("/password", password_change).status() == 204
    })

    expect not is_signed_in(finder) and not is_signed_in(ann)
  })
}

test "if two sessions end each other at once, just one is left" {
  with_server(() => {
    clients = [new_clerk("ann"), signed_in("ann")]
    statuses = tasks.map_index(2, i => end_others_from(clients[i]))
    expect statuses.sorted() == [204, 401]
    for i, client in clients { expect is_signed_in(client) == (statuses[i] == 204) }
  })
}

// ## A session that's over

type Ending = idle | too_old | signed_out | ended_elsewhere | password_changed | crowded_out

const password_change: Str =
  `{"old_password": "the password of ann", "new_password": "a new password"}`

// Ends this session of Ann's. The client keeps its cookie, as someone who had copied it would.
fn end_session(client: TestClient, ending: Ending) {
  match ending {
    :idle => wait(15m + 1s)
    :too_old => {
      for _ in 0..71 {
        scenarios.move_clock(10m)
        expect is_signed_in(client)
      }

      scenarios.move_clock(11m)
    }
    :signed_out => expect client.delete("/session").status() == 204
    :ended_elsewhere => expect end_others_from(signed_in("ann")) == 204
    :password_changed => expect signed_in("ann").put("/password", password_change).status() == 204
    :crowded_out => for _ in 0..20 { _ = signed_in("ann") }
  }
}

// Tries everything that a clerk can do, with requests that a live session of Ann's succeeds with.
fn try_everything(client: TestClient, path: Str) -> List<Int> {
  [
    client.get("/session").status(),
    client.get("/batches").status(),
    client.get(path).status(),
    client.get("{path}/rejected.csv").status(),
    client.get("{path}/changes").status(),
    desk.upload(client, "oops").status(),
    desk.correct(client, "/batches/2", "1,{good_line}").status(),  // That's the upload above.
    sign_off(client, path).status(),
    end_others_from(client),
    client.put("/password", password_change).status(),
    client.delete("/session").status(),
  ]
}

test "a live session can do everything" {
  with_server(() => {
    (ann, path) = (new_clerk("ann"), desk.new_batch(new_clerk("bo"), good_line))

    // The new password ends the session, so it's too late to sign out.
    expect try_everything(ann, path) == [200, 200, 200, 200, 200, 201, 201, 200, 204, 204, 401]
  })
}

test "a session that's over can do nothing, even after a restart" {
  set_time_limit(2m)
  ending = each(Ending.all)
  with_server(() => {
    (ann, path) = (new_clerk("ann"), desk.new_batch(new_clerk("bo"), good_line))
    expect is_signed_in(ann)
    end_session(ann, ending)

    before = saved_rows()
    expect try_everything(ann, path) == List.filled(11, 401)
    kill()
    start([])
    expect try_everything(ann, path) == List.filled(11, 401)
    expect saved_rows() == before
  })
}

test "a session that's over can't get an earlier reply by repeating its key" {
  ending = each(Ending.idle, :signed_out, :ended_elsewhere)
  with_server(() => {
    (ann, path) = (new_clerk("ann"), desk.new_batch(new_clerk("bo"), good_line))
    keyed = ann.with_header("idempotency-key", "monday")
    for _ in 0..2 { expect sign_off(keyed, path).status() == 200 }

    end_session(ann, ending)
    expect sign_off(keyed, path).status() == 401
  })
}

test "an upload that's still arriving when its session is ended isn't stored" {
  ending = each(Ending.signed_out, :ended_elsewhere, :password_changed)
  with_server(() => {
    ann = new_clerk("ann")
    slow = ann.with_slow_body(10s)
    expect desk.upload(slow, good_line).status() == 201

    _ = tasks.map_index(2, i => if i == 0 {
      expect desk.upload(slow, good_line).status() == 401
    } else {
      wait(3s)
      end_session(ann, ending)
    })

    expect stored_batch_count() == 1
  })
}

test "a sign-off that arrives just after a change of password is refused" {
  with_server(() => {
    (stolen, ann) = (new_clerk("ann"), signed_in("ann"))
    path = desk.new_batch(new_clerk("bo"), good_line)
    _ = tasks.map_index(2, i => if i == 0 {
      expect sign_off(stolen.with_slow_body(1s), path, body: "padding").status() == 401
    } else {
      wait(200ms)
      expect ann.put("/password", password_change).status() == 204
    })

    expect test_db.rows("select id from batch where status = 'ready'").is_empty()
  })
}

type Write = upload | correct | sign_off | end_others | change_password

fn try_write(client: TestClient, write: Write, path: Str, password: Str) -> Int {
  match write {
    :upload => desk.upload(client, good_line).status()
    :correct => desk.correct(client, path, "1,{good_line}").status()
    :sign_off => sign_off(client, path, body: "padding").status()
    :end_others => end_others_from(client, password)
    :change_password => {
      change = json.object().put("old_password", password).put("new_password", "yet another one")
      client.put("/password", change.finish()).status()
    }
  }
}

// The library signs a caller in again if their body takes more than a few seconds. These are
// quicker, so it's the write itself that has to notice.
test "a write that began before its session was ended saves nothing" {
  set_time_limit(5m)
  ending = each(Ending.signed_out, :ended_elsewhere, :password_changed, :crowded_out)
  write = each(Write.all)

  // It has the right password, so that only the end of its session can stop it.
  password = if ending is :password_changed { "a new password" } else { "the password of ann" }
  with_server(() => {
    file: Str = if write is :correct { "oops" } else { good_line }
    (ann, path) = (new_clerk("ann"), desk.new_batch(new_clerk("bo"), file))
    (slow, arrival) = (ann.with_slow_body(1.5s), Clock.now() + 1.5s)
    (status, (before, successor)) = tasks.all(
      () => try_write(slow, write, path, password),
      () => {
        wait(100ms)
        end_session(ann, ending)
        next_session = scenarios.as_user("ann").with_login(try_sign_in("ann", password))
        expect Clock.now() < arrival
        (saved_rows(), next_session)
      },
    )

    expect status == 401
    expect saved_rows() == before and is_signed_in(successor)
  })
}
