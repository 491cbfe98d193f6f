// Starts the server, which embeds the built page. Its settings are HOST, PORT, HOSTS, DATA,
// STET_BEHIND_PROXY, ADMIN_EMAIL, ADMIN_PASSWORD and those in mail_settings.stet.

import cores
import settings
import system
import server/backend
import server/built_page
import server/compression
import server/config
import server/earlier_pages
import server/http
import server/private_rows
import server/saved_state
import ./access
import ./closing
import ./credits
import ./equipment
import ./needs
import ./people
import ./routes
import ./state { database }
import ./tenancies
import ./tenant_credits
import ./tower

// Only these can look at who lives where.
claim never uses private_rows.read_as except [
  access.all_tenancies,
  access.own_tenancy,
  state.State.rules,
]

// Only these can gather up the whole tower. None of them shows a tenant more of it than a pass
// does.
claim never uses tower.Tower.new except [
  access.whole_tower,
  access.managers_pass,
  access.own_passes,
  closing.close,
  credits.account_of,
  equipment.choices,
  equipment.update,
  needs.update,
  state.State.rules,
  tenancies.closed_month_taken,
  tenant_credits.account_of,
]

fn main() {
  system.private_file_modes()  // so that this machine's other users can't read what it saves
  host = settings.host("HOST") else "127.0.0.1"
  port = settings.port("PORT") else 8080
  routes.config().validate(host)  // so that a bad setting stops it before it upgrades the data
  var page = built_page.load()
  with saved_state.Store = database.open(state.store_options) {
    // After a deploy, a returning visitor then downloads only what has changed in the scripts.
    earlier_pages.remember(edit page, database.upload_folder().path)
    people.add_first_manager()

    // Up to four cores serve requests. They share what's provided above, and each has its own
    // copy of anything that's created inside this call (stet doc SERVICE.cores).
    cores.each(config.core_count(port), _ => {
      http.serve(
        host,
        port,
        routes.config(),
        routes.identify,
        backend.error_response,
        store: database.upkeep(),
        router => {
          routes.add(edit router)

          router.public_page("GET /*", page)
          router.health("/healthz", () => true)
        },
        order: compression.Gzipped(),
      )
    })
  }
}
