import keys
import server/scenarios { anonymous }
import ./desk { administrator, good_line, new_batch, new_clerk, with_server }

with scenarios
with Keys, keys.KeyChecks = desk.server_keys()

test "only clerks reach batches" {
  with_server(() => {
    ann = new_clerk("ann")
    path = new_batch(ann, good_line)
    for (client, status) in [(anonymous(), 401), (administrator(), 403)] {
      expect desk.upload(client, good_line).status() == status
      expect client.get(path).status() == status
    }

    expect ann.get("/batches/999").status() == 404
  })
}

test "batches are listed newest first, a page at a time, and by status" {
  with_server(() => {
    (ann, bo) = (new_clerk("ann"), new_clerk("bo"))
    paths = [good_line, "a malformed line", good_line].map(file => new_batch(ann, file))
    expect desk.sign_off(bo, paths[0]).status() == 200

    first = bo.get("/batches?limit=2")
    expect first.int_at("items.0.id") == 3 and first.int_at("items.1.id") == 2
    expect bo.get("/batches?after={first.text_at("next")}").int_at("items.0.id") == 1

    for (status, id) in [("ready", 1), ("rejected", 2), ("accepted", 3)] {
      page = bo.get("/batches?status={status}")
      expect page.int_at("items.size") == 1 and page.int_at("items.0.id") == id
    }

    expect bo.get("/batches?status=lost").status() == 400
  })
}
