// The ways to start a scene, which runs the real main on a simulated network, disk and clock.
import error
import server/scenarios { run_command, start }
import ./helpers { joined }  // so that stet eval has it

pub fn usual_settings() -> List<Text> {
  [
    "ADMIN_EMAIL=admin@example.com",
    "ADMIN_PASSWORD=a-password",
    "SMTP={scenarios.mail_relay_address("smtp")}",
    "MAIL_FROM=app@example.com",
    "SITE_URL=https://app.example",
  ]
}

// Starts the server on new data, and runs a scene.
pub fn play(scene: fn()) {
  scenarios.run(main, settings: usual_settings().map(it => it[..]), scene)
}

// The same, on what `save` has written to the data folder, as an earlier release would have.
pub fn play_on_old_data(
  save: concurrent fn(Path) fails error.Error,
  settings: [Text] = [],
  scene: fn(),
) {
  scenarios.run(
    main,
    autostart: false,
    settings: settings.map(it => it[..]),
    other_programs: _ => {
      save("data") catch e { panic("{e}") }
      0
    },
    () => {
      expect run_command("", program: "earlier").exit_code == 0
      start([])
      scene()
    },
  )
}
