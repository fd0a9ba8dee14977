// Helpers for the tests that run the real server beside an empty database, on a simulated network
// and clock.
import json
import keys { FakeKeys }
import multipart
import sql
import server/db { Schema }
import server/scenarios { Reply, TestClient, anonymous, as_user }
import server/test_db
import ./database
import ./main

const admin_token: Str = "the administrator's token for tests"

// The test database accepts any client, so its password is empty.
pub fn server_keys() -> FakeKeys {
  FakeKeys.with_keys([("DATABASE_URL", "".bytes), ("ADMIN_TOKEN", admin_token.bytes)])
}

pub fn with_server(scene: fn()) { test_db.run(main.main, database.Migrations.steps, scene) }

// Starts the server on a database that has these rows, and is from just before this upgrade. The
// server then makes that upgrade, and the later ones.
pub fn with_upgrade(before: database.Upgrade, old_rows: [Sql], scene: fn()) {
  earlier_steps = database.Upgrade.all[..Int(before)].flat_map(upgrade => upgrade.steps)
  test_db.run(main.main, earlier_steps, inserts: old_rows, scene)
}

pub fn administrator() -> TestClient {
  as_user("administrator").with_header("authorization", "Bearer {admin_token}")
}

// ## Clerks

// The administrator chooses this one, and the clerk replaces it with the next.
pub fn first_password_of(name: Str) -> Text { "first password of {name}" }

pub fn password_of(name: Str) -> Text { "the password of {name}" }

pub fn credentials(name: Str, password: Str) -> Text {
  json.object().put("name", name).put("password", password).finish()
}

pub fn add_clerk(name: Str, by: TestClient = administrator()) -> Reply {
  by.post("/clerks", credentials(name, first_password_of(name)))
}

pub fn rename(name: Str, new_name: Str, by: TestClient = administrator()) -> Reply {
  by.post("/clerks/rename", json.object().put("name", name).put("new_name", new_name).finish())
}

pub fn try_sign_in(name: Str, password: Str) -> Reply {
  anonymous().post("/session", credentials(name, password))
}

// Each call begins another session, as at another terminal.
pub fn signed_in_with(name: Str, password: Str) -> TestClient {
  as_user(name).with_login(try_sign_in(name, password))
}

pub fn signed_in(name: Str) -> TestClient { signed_in_with(name, password_of(name)) }

pub fn request_change(client: TestClient, old_password: Str, new_password: Str) -> Reply {
  body = json.object().put("old_password", old_password).put("new_password", new_password)
  client.put("/password", body.finish())
}

// Adds a clerk, and signs them in with their first password.
pub fn newcomer(name: Str) -> TestClient {
  expect add_clerk(name).status() == 201
  signed_in_with(name, first_password_of(name))
}

// Adds a clerk, who makes their password their own and signs in with it.
pub fn new_clerk(name: Str) -> TestClient {
  expect request_change(newcomer(name), first_password_of(name), password_of(name)).status() == 204
  signed_in(name)
}

pub fn is_signed_in(client: TestClient) -> Bool {
  status = client.get("/session").status()
  expect status is 200 | 401
  status == 200
}

// ## Batches

pub const good_line: Str = "123456782,000000012,5.00"

// Returns a good line with this amount, for a batch that mustn't repeat another.
pub fn paying(amount: Int) -> Text { "123456782,000000012,{amount}.00" }

pub fn post_form(client: TestClient, parts: [multipart.Part], path: Str = "/batches") -> Reply {
  form = multipart.encode(parts) catch _ { panic("a test gives its parts plain names") }
  client.with_header("content-type", form.content_type).call_with_bytes("POST", path, form.body)
}

pub fn upload(client: TestClient, file: [u8]) -> Reply {
  post_form(client, [:file("file", "{client.name}'s batch.csv", "text/csv", file)])
}

// Returns the path of the batch that a reply shows.
pub fn path_of(reply: Reply) -> Text { "/batches/{reply.int_at("batch.id")}" }

// Returns the text of each line that a reply shows.
pub fn line_texts(reply: Reply) -> List<Text> {
  List.filled_by(reply.int_at("lines.size"), at => reply.text_at("lines.{at}.text"))
}

pub fn status_of(client: TestClient, path: Str) -> Text { client.get(path).text_at("batch.status") }

// Uploads a file, and returns the new batch's path.
pub fn new_batch(client: TestClient, file: [u8]) -> Text { path_of(upload(client, file)) }

// Here and below, a query begins with its `?`.
pub fn correct(client: TestClient, path: Str, file: [u8], query: Str = "") -> Reply {
  name = "{client.name}'s corrections.csv"
  post_form(client, [:file("file", name, "text/csv", file)], "{path}/corrections{query}")
}

// Corrects a batch, and returns the new batch's path.
pub fn corrected(client: TestClient, path: Str, file: [u8], query: Str = "") -> Text {
  path_of(correct(client, path, file, query))
}

// The route ignores a body, but a request needs one in order to arrive slowly.
pub fn sign_off(client: TestClient, path: Str, query: Str = "", body: Str = "") -> Reply {
  client.post("{path}/sign-off{query}", body)
}

// ## Refusals

pub fn is_refused(reply: Reply, status: Int, code: Str) -> Bool {
  reply.status() == status and reply.text_at("code") == code
}

// Returns queries that come close to setting this parameter to true.
pub fn unconfirming(name: Str) -> List<Text> {
  [
    "?{name}=false",
    "?{name}=",
    "?{name}",
    "?{name}=1",
    "?{name}=TRUE",
    "?{name}=%ff",
    "?{name}=false&{name}=true",
    "?{name}=true&{name}=false",
    "?another=true",
    "?",
  ]
}

// Returns the only number in the message of a 409 with this code.
fn number_in(reply: Reply, code: Str) -> Int {
  expect is_refused(reply, 409, code)
  message = reply.text_at("error")
  numbers = message.bytes.split_where(byte => not byte.is_digit()).filter_map(run => run.to_int())
  expect numbers.size == 1
  numbers[0]
}

// Returns the path of the ready batch that a sign-off was refused for repeating.
pub fn batch_repeated(reply: Reply) -> Text { "/batches/{number_in(reply, "confirm_repeat")}" }

// Returns the position in its file of the number that a correction was refused for.
pub fn position_to_confirm(reply: Reply) -> Int { number_in(reply, "confirm_numbers") }

// ## The database

pub fn stored_batch_count() -> Int { test_db.rows("select id from batch").size }

// Returns the rows of every table of ours, to show that a request has changed none.
pub fn saved_rows() -> List<List<Text?>> {
  test_db.rows("select * from clerk order by id")
    + test_db.rows("select * from clerk_name order by name")
    + test_db.rows("select * from batch order by id")
    + test_db.rows("select * from batch_line order by batch_id, number")
    + test_db.rows("select batch_id, digest::text from batch_digest order by batch_id")
}

// Sends the statements straight to the database in one transaction, as a faulty route or another
// program might. This fails if the database refuses them.
pub fn write_directly(statements: [sql.Statement]) {
  with db.Pool = db.new_pool(), db.Db = test_db.of_scene() {
    db.transaction(tx => {
      for statement in statements { tx.execute(statement) }
    })
  }
}
