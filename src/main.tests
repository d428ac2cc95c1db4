// Tests of starting the program. Each feature's own are beside its module.
import server/db { Schema }
import server/scenarios
import server/test_db
import ./scene { test_keys }

with scenarios
with Keys, keys.KeyChecks = test_keys()

fn expect_bad_setting(name: Str, words: Str) {
  test_db.run(main, database.Migrations.steps, autostart: false, () => {
    ended = scenarios.run_command(words)
    expect ended.exit_code == 2 and ended.stderr.contains(name)
  })
}

test "a bad zone or short delay stops the program, which names the setting" {
  (name, value) = each(("SHOP_ZONE", "Mars/Base"), ("SHORT_DELAY_DAYS", "-1"))
  expect_bad_setting(name, "{name}={value}")
}

test "so does an ADMIN_TOKEN of 15 bytes" with Keys, keys.KeyChecks = test_keys("123456789012345") {
  expect_bad_setting("ADMIN_TOKEN", "")
}
