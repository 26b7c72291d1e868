// Starts the server, which embeds the built page. Its settings are HOST, PORT, HOSTS, DATA,
// STET_BEHIND_PROXY, ADMIN_EMAIL, ADMIN_PASSWORD and those in mail_settings.stet.

import cores
import settings
import system
import server/backend
import server/built_page
import server/compression
import server/config
import server/earlier_pages
import server/http
import server/private_rows
import server/saved_state
import ./access
import ./complaints
import ./matching
import ./people
import ./routes
import ./state { database }

// Only these can look inside a sealed complaint, a match or a letter.
claim never uses private_rows.read_as except [
  access.own_envelope,
  access.visible_entries,
  access.visible_letters,
  matching.keep_reconsidering,
  matching.open_if_agreed,
  matching.reconsider_owner,
  state.State.rules,
]

// Only five exports can reach a sealed complaint, or even count the envelopes: `mine`, `file`,
// `amend`, `withdraw` and `set_disabled`. Before you list another, give it a proof in secrecy.stet,
// and add it to the `nobody` lines in package.stet, or any other export could call it. The one job
// that can reach them sends no reply.
claim never uses state.State.sealed except [
  access.own_envelope,
  matching.keep_reconsidering,
  matching.open_if_agreed,
  matching.reconsider_owner,
  state.State.rules,
]

claim never uses access.own_envelope except [
  complaints.mine,
  complaints.file,
  complaints.amend,
  complaints.withdraw,
]

claim never uses matching.open_if_agreed except [
  complaints.file,
  matching.keep_reconsidering,
  matching.reconsider_owner,
]

claim never uses matching.reconsider_owner except [people.set_disabled]

fn main() {
  system.private_file_modes()  // so that this machine's other users can't read what it saves
  host = settings.host("HOST") else "127.0.0.1"
  port = settings.port("PORT") else 8080
  routes.config().validate(host)  // so that a bad setting stops it before it upgrades the data
  var page = built_page.load()
  with saved_state.Store = database.open(state.store_options) {
    // After a deploy, a returning visitor then downloads only what has changed in the scripts.
    earlier_pages.remember(edit page, database.upload_folder().path)
    people.add_first_secretary()

    // Up to four cores serve requests. They share what's provided above, and each has its own
    // copy of anything that's created inside this call (stet doc SERVICE.cores).
    cores.each(config.core_count(port), _ => {
      http.serve(
        host,
        port,
        routes.config(),
        routes.identify,
        backend.error_response,
        store: database.upkeep(),
        router => {
          routes.add(edit router)

          router.public_page("GET /*", page)
          router.health("/healthz", () => true)
        },
        order: compression.Gzipped(),
      )
    })
  }
}
