import keys { FakeKeys }
import server/scenarios
import server/test_db

with scenarios

fn expect_no_start() {
  test_db.run(main, database.Migrations.steps, autostart: false, () => {
    ended = scenarios.run_command("")
    expect ended.exit_code == 2 and ended.stderr.contains("ADMIN_TOKEN")
  })
}

test "the server doesn't start without the administrator's token"
    with Keys, keys.KeyChecks = FakeKeys.with_keys([("DATABASE_URL", "".bytes)]) {
  expect_no_start()
}

test "the server doesn't start with a token of 15 bytes"
    with Keys, keys.KeyChecks =
      FakeKeys.with_keys([("DATABASE_URL", "".bytes), ("ADMIN_TOKEN", "123456789012345".bytes)]) {
  expect_no_start()
}
