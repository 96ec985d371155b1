// Starts the server, which embeds the built page. Its settings are HOST, PORT, HOSTS, DATA,
// STET_BEHIND_PROXY, ADMIN_EMAIL, ADMIN_PASSWORD and those in mail_settings.stet.

import cores
import settings
import system
import server/backend
import server/built_page
import server/compression
import server/config
import server/earlier_pages
import server/http
import server/members
import server/private_rows
import server/saved_state
import ./access
import ./boards
import ./conflicts
import ./deciders  // for its proof
import ./inbox
import ./notes
import ./people
import ./privacy  // for its proofs
import ./routes
import ./rulings
import ./state { database }

// Every way to a saved note's words goes through access.stet. The rules read them too, to refuse a
// change, and save nothing.
claim never uses private_rows.read_as except [
  access.words_of,
  access.note_saying,
  state.State.rules,
]

// Only these exports get the words, and privacy.stet has a proof for each.
claim never uses access.words_of except [boards.of_scene, conflicts.one, inbox.all, notes.move]

// Only these mutations compare words with those on a scene. `post` claims that it does so for no
// artist, and privacy.stet has the proofs for the others.
claim never uses access.note_saying except [notes.post, notes.move, rulings.settle]

// Only one mutation shuts an account or opens it again, and it also says so in the crew.
claim never uses members.disable except [people.set_left]
claim never uses members.enable except [people.set_left]

fn main() {
  system.private_file_modes()  // so that this machine's other users can't read what it saves
  host = settings.host("HOST") else "127.0.0.1"
  port = settings.port("PORT") else 8080
  routes.config().validate(host)  // so that a bad setting stops it before it upgrades the data
  var page = built_page.load()
  with saved_state.Store = database.open(state.store_options) {
    // After a deploy, a returning visitor then downloads only what has changed in the scripts.
    earlier_pages.remember(edit page, database.upload_folder().path)
    people.add_first_producer()

    // Up to four cores serve requests. They share what's provided above, and each has its own
    // copy of anything that's created inside this call (stet doc SERVICE.cores).
    cores.each(config.core_count(port), _ => {
      http.serve(
        host,
        port,
        routes.config(),
        routes.identify,
        backend.error_response,
        store: database.upkeep(),
        router => {
          routes.add(edit router)

          router.public_page("GET /*", page)
          router.health("/healthz", () => true)
        },
        order: compression.Gzipped(),
      )
    })
  }
}
