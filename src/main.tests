import server/scenarios { start_command }

with scenarios

test "the server doesn't start unless ADMIN_TOKEN has at least 16 bytes" {
  settings: List<Str> = if each(true, false) { [] } else { ["ADMIN_TOKEN=only-15-bytes.."] }
  scenarios.run(main, autostart: false, settings: settings, () => {
    server = start_command("")
    expect server.wait_for_exit(5s) == 2 and server.stderr().contains("ADMIN_TOKEN")
  })
}
