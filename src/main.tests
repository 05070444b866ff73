// Scenes run the real main on a simulated network, disk and clock.
import test_tabs { css, open_tab }
import server/scenarios
import ./account { signed_in }  // so that stet eval has it

// Starts the server and runs a scene. Put any settings that the server needs here, as in "LIMIT=5".
pub fn play(scene: fn()) {
  settings: [Str] = [
    "ADMIN_EMAIL=admin@example.com",
    "ADMIN_PASSWORD=a-password",
    "SMTP={scenarios.mail_relay_address("smtp")}",
    "MAIL_FROM=app@example.com",
    "SITE_URL=https://app.example",
  ]

  scenarios.run(main, settings: settings, scene)
}

// Restarts the server on a data folder that an earlier release saved.
pub fn restart_on(files: [(Str, [u8])]) {
  scenarios.kill()

  // Until the saved idempotency keys expire, this scene's calls could pass for repeats.
  scenarios.wait(96h)
  for (name, bytes) in files { scenarios.write_file("earlier/{name}", bytes) }
  scenarios.start(["DATA=earlier"])
}

test "a server starts with no settings, and says how to add its first account"
    with scenarios, test_tabs {
  scenarios.run(main, () => { expect open_tab("/").has_text(css("body"), "ADMIN_EMAIL") })
}

test "a server that has an admin doesn't say that" with scenarios, test_tabs {
  play(() => {
    expect not open_tab("/").has_text(css("body"), "ADMIN_EMAIL")
  })
}
