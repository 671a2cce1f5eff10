import keys { FakeKeys }
import server/scenarios { run_command }
import server/test_db
import ./scenes { with_token }

with scenarios

fn keys_with(admin_token: Str?) -> FakeKeys {
  token = admin_token else return FakeKeys.with_keys([("DATABASE_URL", "".bytes)])
  FakeKeys.with_keys([("DATABASE_URL", "".bytes), ("ADMIN_TOKEN", token.bytes)])
}

fn has_tables() -> Bool {
  not test_db.rows("select tablename from pg_tables where schemaname = 'public'").is_empty()
}

fn expect_no_start() {
  test_db.run(main, [], autostart: false, () => {
    ended = run_command("")
    expect ended.exit_code == 2 and ended.stderr.contains("ADMIN_TOKEN")
    expect not has_tables()
  })
}

test "with no ADMIN_TOKEN, the server says so and adds no table"
    with Keys, KeyChecks = keys_with(none) {
  expect_no_start()
}

test "with an ADMIN_TOKEN of 15 bytes, the server says so and adds no table"
    with Keys, KeyChecks = keys_with("fifteen bytes..") {
  expect_no_start()
}

test "with an ADMIN_TOKEN of 16 bytes, the server starts on an empty database"
    with Keys, KeyChecks = keys_with("sixteen bytes...") {
  test_db.run(main, [], () => {
    expect with_token("admin", "sixteen bytes...").get("/questionnaires").status() == 200
    expect has_tables()
  })
}
