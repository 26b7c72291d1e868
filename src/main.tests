// Scenes run the real main on a simulated network, disk and clock.
import time
import server/scenarios
import ./sample { load_sample }               // so that stet eval has it
import ./helpers/users { joined, signed_in }  // so that stet eval has them

// Starts the server and runs a scene. Put any settings that the server needs here, as in "LIMIT=5".
pub fn play(scene: fn()) {
  settings: [Str] = [
    "ADMIN_EMAIL=secretary@example.com",
    "ADMIN_PASSWORD=a-password",
    "SMTP={scenarios.mail_relay_address("smtp")}",
    "MAIL_FROM=app@example.com",
    "SITE_URL=https://app.example",
  ]

  scenarios.run(main, settings: settings, scene)
}

// Sets the server's clock to this day and time in India. A session lasts for 30 days, so after a
// longer jump, people have to sign in again.
pub fn skip_to(day: Str, at: Str = "12:00") {
  target = time.parse("{day}T{at}:00+05:30") else panic("not a time")
  scenarios.move_clock(Duration.from_ms(target.ms() - scenarios.checkpoint().at))
}
