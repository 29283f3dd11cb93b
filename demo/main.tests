import system { FakeLog, FakeStdout }

test "the name reaches all three places, and the rent stays" {
  var stdout = FakeStdout.new()
  code = with Console = edit stdout, Log = FakeLog.new() { main() }
  expect code == 0
  expect stdout.out.utf8_lossy().ends_with("""
    Lower the rent in the reminder? No, the change would reach a locked field.
      Tenant: Ann Lee. Ann Lee pays $900. To repeat: Ann Lee pays $900.

    """)
}
