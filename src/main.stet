// Starts the server, which embeds the built page. Its settings are HOST, PORT, HOSTS, DATA,
// STET_BEHIND_PROXY and those in mail_settings.stet.

import cores
import settings
import system
import server/backend
import server/built_page
import server/compression
import server/config
import server/earlier_pages
import server/http
import server/private_rows
import server/saved_state
import ./access
import ./account
import ./boards
import ./history
import ./naming
import ./routes
import ./secrecy  // so that its claims are proved
import ./state { database }
import ./turns

// Only these functions can look inside a saved deal, pencil note or worksheet.
claim never uses private_rows.read_as except [
  access.sight_of,
  access.score_in,
  access.trial_run,
  access.note_on,
  access.guess_on,
  access.scratch_order,
  state.State.rules,
]

// Faces, inputs, notes and worksheets only leave by the two queries that secrecy.stet compares. No
// other file's export can call those, to copy a secret into a row or to ask about a state that it
// has made up.
claim never uses access.sight_of except [boards.latest, boards.past]
claim never uses access.sight_of except [boards.add_routes]
claim never uses access.note_on except [boards.latest, boards.past]
claim never uses access.note_on except [boards.add_routes]
claim never uses access.guess_on except [boards.latest, boards.past, access.score_in]
claim never uses access.guess_on except [boards.add_routes, access.score_in]
claim never uses access.scratch_order except [boards.latest, boards.past]
claim never uses access.scratch_order except [boards.add_routes]

// A score only leaves by the record of past rounds, which secrecy.stet compares too. No other
// file's export can ask for that, about a state in which it has made a round look over.
claim never uses access.score_in except [history.rounds]
claim never uses access.score_in except [history.add_routes]

// There are no free trials. The claims on `finish` say that it saves each one as a run. No other
// file's export can call it, since a caller could read the result and then throw the run away.
claim never uses access.trial_run except [turns.finish]
claim never uses access.trial_run except [turns.add_routes]

// A room calls people by the names that it gave them, and not by their accounts'.
claim never uses account.name_of except [account.my_name, naming.give_name, naming.name_in]

fn main() {
  system.private_file_modes()  // so that this machine's other users can't read what it saves
  host = settings.host("HOST") else "127.0.0.1"
  port = settings.port("PORT") else 8080
  routes.config().validate(host)  // so that a bad setting stops it before it upgrades the data
  var page = built_page.load()
  with saved_state.Store = database.open(state.store_options) {
    naming.name_people_in_older_rooms()

    // After a deploy, a returning visitor then downloads only what has changed in the scripts.
    earlier_pages.remember(edit page, database.upload_folder().path)

    // Up to four cores serve requests. They share what's provided above, and each has its own
    // copy of anything that's created inside this call (stet doc SERVICE.cores).
    cores.each(config.core_count(port), _ => {
      http.serve(
        host,
        port,
        routes.config(),
        routes.identify,
        backend.error_response,
        store: database.upkeep(),
        router => {
          routes.add(edit router)

          router.public_page("GET /*", page)
          router.health("/healthz", () => true)
        },
        order: compression.Gzipped(),
      )
    })
  }
}
