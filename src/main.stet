// Starts the server, which embeds the built page. Its settings are HOST, PORT, HOSTS, DATA,
// STET_BEHIND_PROXY, ADMIN_EMAIL, ADMIN_PASSWORD, TIME_ZONE and those in mail_settings.stet.

import cores
import settings
import system
import server/backend
import server/built_page
import server/compression
import server/config
import server/earlier_pages
import server/http
import server/members
import server/private_rows
import server/saved_state
import ./access
import ./center_time
import ./people
import ./privacy
import ./routes
import ./state { database }
import ./foursome
import ./friends
import ./strangers
import ./upgrades { Upgrades }

// Only these can look inside a saved profile. This doesn't cover a copy of what's in one.
claim never uses private_rows.read_as except [
  access.own_profile,
  access.acting_profile,
  access.any_profile,
  state.State.rules,
]

// Only the respelling of saved addresses reads a profile with nobody signed in.
claim never uses access.acting_profile except [upgrades.respell_addresses]

// Only a coordinator's calls, and the rules, can look up who knows whom.
claim never uses state.State.known_to except [access.known_to]

claim never uses state.State.are_acquainted except [
  access.check_all_strangers,
  state.State.rules,
  state.State.invariants,
]

// A pair is only made where it's proved to be with the friend whom that volunteer chose.
claim never uses friends.pair_up except [friends.ask, friends.confirm]

// An answer is only saved where it's proved to be what that volunteer said.
claim never uses foursome.Foursome.with_answer except [strangers.answer]

// A role is only given where it's proved that a coordinator isn't waiting or proposed.
claim never uses members.set_role except [people.give_role]

fn main() {
  system.private_file_modes()  // so that this machine's other users can't read what it saves
  host = settings.host("HOST") else "127.0.0.1"
  port = settings.port("PORT") else 8080
  routes.config().validate(host)  // so that a bad setting stops it before it upgrades the data
  center_zone = center_time.from_settings()
  var page = built_page.load()
  var opened = database.open(state.store_options)
  pending = Upgrades(opened)
  with settings.Given = settings.give(center_zone), saved_state.Store = take opened {
    // After a deploy, a returning visitor then downloads only what has changed in the scripts.
    earlier_pages.remember(edit page, database.upload_folder().path)
    pending.run()
    people.add_first_admin()

    // Up to four cores serve requests. They share what's provided above, and each has its own
    // copy of anything that's created inside this call (stet doc SERVICE.cores).
    cores.each(config.core_count(port), _ => {
      http.serve(
        host,
        port,
        routes.config(),
        routes.identify,
        backend.error_response,
        store: database.upkeep(),
        router => {
          routes.add(edit router)

          router.public_page("GET /*", page)
          router.health("/healthz", () => true)
        },
        order: compression.Gzipped(),
      )
    })
  }
}
