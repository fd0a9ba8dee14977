import keys
import server/access_test { Customer }
import server/scenarios
import server/test_db
import ./desk { administrator, new_batch, new_clerk, paying, with_server }

with scenarios
with Keys, keys.KeyChecks = desk.server_keys()

const all_but_public: Str = "/* except /session /healthz"

fn set_up_pair(name: Str) -> Customer {
  (uploader, signer) = (new_clerk(name), new_clerk("{name}-second"))
  _ = new_batch(uploader, "a malformed line from {name}")
  _ = desk.corrected(uploader, new_batch(uploader, "a line to correct"), "1,a line from {name}")

  // The batch that's left repeats no other, so that it can be signed off too.
  amount = 2 * name.bytes.sum(byte => Int(byte))
  _ = new_batch(uploader, paying(amount))
  _ = desk.sign_off(signer, new_batch(uploader, paying(amount + 1)))
  _ = signer.get("/batches?after={signer.get("/batches?limit=1").text_at("next")}")

  (signed_out, left_open) = (desk.signed_in(name), desk.signed_in(name))
  expect signed_out.delete("/session").status() == 204
  expect uploader.post("/session/end-others", desk.credentials(name, desk.password_of(name)))
      .status()
    == 204

  newcomer = desk.newcomer("{name}-new")
  expect desk.rename("{name}-second", "{name}-renamed").status() == 200
  Customer {
    people: [uploader, signer, newcomer],
    staff: [administrator()],
    staff_only: ["/clerks/*"],
    refused: [
      (administrator(), "/batches/*"),
      (newcomer, "/* except /session/* /password /healthz"),
      (signed_out, all_but_public),
      (left_open, all_but_public),
    ],
    never_sees: [([uploader, signer, newcomer], "select password_hash from clerk")],
  }
}

// This finds each route by itself, including any that are added later.
test "each route keeps to the roles" {
  set_time_limit(5m)
  access_test.run(with_server, set_up_pair, read_rows: test_db.rows, [:shared("/batches/*")])
}
