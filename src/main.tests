// Scenes run the real main on a simulated network, disk and clock.
import test_tabs
import server/scenarios
import ./kit/accounts { joined }

// Starts the server and runs a scene. Put any settings that the server needs here, as in "LIMIT=5".
pub fn play(scene: fn()) {
  settings: [Str] = [
    "ADMIN_EMAIL=admin@example.com",
    "ADMIN_PASSWORD=a-password",
    "SMTP={scenarios.mail_relay_address("smtp")}",
    "MAIL_FROM=app@example.com",
    "SITE_URL=https://app.example",
  ]

  scenarios.run(main, settings: settings, scene)
}

test "an unknown address says so, and leads back to the user's leagues" with scenarios, test_tabs {
  play(() => {
    tab = joined("Bo").open_tab("/nowhere")
    expect tab.is_visible("There's nothing at this address.")
    tab.click("Go to your leagues")
    expect tab.address() == "/"
  })
}
