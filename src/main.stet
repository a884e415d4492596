// Starts the server, which embeds the built page. Its settings are HOST, PORT, HOSTS, DATA,
// STET_BEHIND_PROXY, ADMIN_NAME, ADMIN_EMAIL, ADMIN_PASSWORD and those in mail_settings.stet.

import cores
import settings
import system
import server/backend
import server/built_page
import server/compression
import server/config
import server/earlier_pages
import server/http
import server/private_rows
import server/saved_state
import ./access
import ./people
import ./progress  // so that a release proves it
import ./renewals
import ./reports
import ./round_checks
import ./rounds
import ./routes
import ./secrecy  // so that a release proves it
import ./state { database }
import ./winner_mail

// Nothing else can look inside a sealed bid.
claim never uses private_rows.read_as except [
  access.own,
  access.standing_for_mail,
  access.unseal_bids,
  renewals.carry_on,
  state.State.invariants,
  state.State.rules,
]

claim never uses private_rows.Private.read_for_index
claim never uses access.unseal_bids except [rounds.close]
claim never uses rounds.close except [rounds.add_routes]
claim never uses renewals.carry_on except [reports.enter]
claim never uses reports.enter except [reports.add_routes]
claim never uses access.standing_for_mail except [winner_mail.send]

// Nor can anything test a guess at one. `==` could, given a second envelope in the bidder's name.
// But `seal` only makes one in the caller's, `carry_on` only from their own standing bid, and
// `stood` is only for the rules.
claim never uses private_rows.Private.new except [
  access.seal,
  renewals.carry_on,
  round_checks.stood,
]

claim never uses round_checks.stood except [state.State.rules]

fn main() {
  system.private_file_modes()  // so that this machine's other users can't read what it saves
  host = settings.host("HOST") else "127.0.0.1"
  port = settings.port("PORT") else 8080
  routes.config().validate(host)  // so that a bad setting stops it before it upgrades the data
  var page = built_page.load()
  with saved_state.Store = database.open(state.store_options) {
    // After a deploy, a returning visitor then downloads only what has changed in the scripts.
    earlier_pages.remember(edit page, database.upload_folder().path)
    people.add_first_postmaster()

    // Up to four cores serve requests. They share what's provided above, and each has its own
    // copy of anything that's created inside this call (stet doc SERVICE.cores).
    cores.each(config.core_count(port), _ => {
      http.serve(
        host,
        port,
        routes.config(),
        routes.identify,
        backend.error_response,
        store: database.upkeep(),
        router => {
          routes.add(edit router)

          router.public_page("GET /*", page)
          router.health("/healthz", () => true)
        },
        order: compression.Gzipped(),
      )
    })
  }
}
