// The ways to start a scene, which runs the real main on a simulated network, disk and clock.
import server/scenarios
import ./helpers { joined }  // so that stet eval has it

pub fn usual_settings() -> List<Text> {
  [
    "ADMIN_EMAIL=admin@example.com",
    "ADMIN_PASSWORD=a-password",
    "SMTP={scenarios.mail_relay_address("smtp")}",
    "MAIL_FROM=app@example.com",
    "SITE_URL=https://app.example",
  ]
}

// Starts the server on new data, and runs a scene.
pub fn play(scene: fn()) {
  scenarios.run(main, settings: usual_settings().map(it => it[..]), scene)
}
