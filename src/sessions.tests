import json
import keys
import tasks
import server/scenarios { TestClient, anonymous, kill, start, wait }
import ./desk { administrator, is_signed_in, new_clerk, signed_in, try_sign_in, with_server }

with scenarios
with Keys, keys.KeyChecks = desk.server_keys()

test "a clerk signs in with their own password" {
  with_server(() => {
    expect new_clerk("ann").get("/session").text_at("name") == "ann"
    expect try_sign_in("Ann", desk.password_of("ann")).status() == 204
    expect try_sign_in("ann", "a wrong password").status() == 401
    expect try_sign_in("bo", desk.password_of("ann")).status() == 401
    expect not is_signed_in(anonymous())
  })
}

test "a clerk isn't the administrator, and the administrator isn't a clerk" {
  with_server(() => {
    expect new_clerk("ann").post("/clerks", desk.credentials("bo", "a long password")).status()
      == 403
    expect administrator().get("/session").status() == 403
  })
}

test "signing out ends that session alone" {
  with_server(() => {
    (here, there) = (new_clerk("ann"), signed_in("ann"))
    expect here.delete("/session").status() == 204
    expect not is_signed_in(here) and is_signed_in(there)
  })
}

test "a session ends after 15 idle minutes, while one that's in use goes on" {
  with_server(() => {
    (busy, idle) = (new_clerk("ann"), signed_in("ann"))
    wait(14m + 50s)
    expect is_signed_in(busy)
    wait(20s)
    expect is_signed_in(busy) and not is_signed_in(idle)
    wait(15m + 10s)
    expect not is_signed_in(busy)
  })
}

test "a session ends after 12 hours, however busy it is" {
  with_server(() => {
    ann = new_clerk("ann")
    for _ in 0..71 {
      scenarios.move_clock(10m)
      expect is_signed_in(ann)
    }

    scenarios.move_clock(11m)
    expect not is_signed_in(ann)
  })
}

test "a session outlasts a restart" {
  with_server(() => {
    ann = new_clerk("ann")
    kill()
    start([])
    expect is_signed_in(ann)
  })
}

fn end_others_from(client: TestClient, password: Str = "the password of ann") -> Int {
  client.post("/session/end-others", json.object().put("password", password).finish()).status()
}

test "a clerk ends their other sessions, and nobody else's" {
  with_server(() => {
    (here, left_open, bo) =
      (new_clerk("ann"), [signed_in("ann"), signed_in("ann")], new_clerk("bo"))
    expect end_others_from(here) == 204
    expect is_signed_in(here) and is_signed_in(bo)
    expect left_open.all(client => not is_signed_in(client))
  })
}

test "whoever finds an abandoned session can't end the clerk's others" {
  with_server(() => {
    (ann, finder) = (new_clerk("ann"), signed_in("ann"))
    expect end_others_from(finder, "a wrong password") == 403
    expect is_signed_in(ann)
  })
}

test "if two sessions end each other at once, just one is left" {
  with_server(() => {
    clients = [new_clerk("ann"), signed_in("ann")]
    statuses = tasks.map_index(2, i => end_others_from(clients[i]))
    expect statuses.sorted() == [204, 401]
    for i, client in clients { expect is_signed_in(client) == (statuses[i] == 204) }
  })
}
