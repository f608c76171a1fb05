import system { FakeLog, FakeStdout }

test "each of the television's faults is found" {
  var stdout = FakeStdout.new()
  code = with Console = edit stdout, Log = FakeLog.new() { main() }
  expect code == 0
  expect stdout.out.utf8_lossy().cut_text("\nMap\n").0 == """
    Mapped 10 screens and 21 links in 93 steps.

    Errors
      "Scan" on "network": "no network adapter"
        reset > "Settings" > "Network" > "Disconnect" > "Scan"

    Traps
      "update"
        reset > "Settings" > "Update"
      "update_failed", behind another trap

    Back actions that go astray
      "Back" on "help" led to "home", and not to "picture"
        reset > "Settings" > "Picture" > "Help" > "Back"

    Controls that did nothing visible
      "Eco mode" on "picture"
        reset > "Settings" > "Picture" > "Eco mode"
      "Disconnect" on "network"
        reset > "Settings" > "Network" > "Disconnect"

    Screens that behave in two ways
      "Scan" on "network"
        crashes with "no network adapter": reset > "Settings" > "Network" > "Disconnect" > "Scan"
        leads to "scan": reset > "Settings" > "Network" > "Scan"

    Forbidden
      "Factory reset" on "settings"

    """
}
