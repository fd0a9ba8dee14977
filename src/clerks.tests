import keys
import tasks
import server/scenarios { anonymous, as_user }
import server/test_db
import ./desk { add_clerk, administrator, credentials, with_server }

with scenarios
with Keys, keys.KeyChecks = desk.server_keys()

test "only the administrator adds clerks" {
  with_server(() => {
    body = credentials("ann", "a long password")
    guesser = as_user("guesser").with_header("authorization", "Bearer a guess at the token")
    expect anonymous().post("/clerks", body).status() == 401
    expect guesser.post("/clerks", body).status() == 401

    added = administrator().post("/clerks", body)
    expect added.status() == 201 and added.text_at("name") == "ann"
  })
}

test "a clerk needs a plain name and a sound password" {
  with_server(() => {
    for name in ["", "Ann", "ann ", "änn", "(administrator)", "a".repeat(65)] {
      expect add_clerk(name).status() == 400
    }

    for password in ["short", "iloveyou"] {
      expect administrator().post("/clerks", credentials("ann", password)).status() == 400
    }

    expect test_db.rows("select name from clerk").is_empty()
  })
}

test "a name is given out once, even if it's asked for twice at once" {
  with_server(() => {
    expect tasks.map_index(2, _ => add_clerk("ann").status()).sorted() == [201, 409]
  })
}
