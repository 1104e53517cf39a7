// An HTTP service that estimates the fish in a trout farm's pens. Any number of copies can share
// the database. NOTES.md lists the rules that must always hold, and README.md says what checks
// each.

import cores
import keys
import settings
import system
import server/config
import server/db { Db, Tx }
import server/http
import server/slots { SlotTable, Slots }
import ./access { Role }
import ./accounts
import ./comparison
import ./crowding
import ./database
import ./entries
import ./groups
import ./hatcheries
import ./pens

// Each of these claims that it has the estimates worked out again. Any other write to the entries
// would leave them stale.
claim never uses access.entries_to_record except [entries.add_entry]
claim never uses access.entries_to_amend except [entries.revise]

fn add_routes(edit router: http.Router<Text>) {
  accounts.add_routes(edit router)
  comparison.add_routes(edit router)
  crowding.add_routes(edit router)
  entries.add_routes(edit router)
  groups.add_routes(edit router)
  hatcheries.add_routes(edit router)
  pens.add_routes(edit router)
  router.health("/healthz", () => true)
}

// HOSTS lists the names that the server answers to, and DATABASE_URL names the database.
fn main() {
  system.private_file_modes()  // so that this machine's other users can't read what it saves
  host = settings.host("HOST") else "127.0.0.1"
  port = settings.port("PORT") else 8080
  admin_token = Keys.get("ADMIN_TOKEN") else fail config.invalid("ADMIN_TOKEN", "it isn't set")
  if not keys.has_min_size(admin_token, 16) {
    fail config.invalid("ADMIN_TOKEN", "it's under 16 bytes, so it could be guessed")
  }

  http_config = http.Config { max_body: 65_536, staff_role: Int(Role.manager) }

  // Check the settings first, since a migration can't be undone.
  http_config.validate(host)

  // Writes to the journal would all conflict if they were serializable. They take turns instead,
  // across all copies of the server, in `estimates.wait_for_turn`.
  var opened = db.open_from_settings(db.all_read_committed())
  opened.migrate<database.Migrations>()

  // Up to four cores serve requests. They share what's created above, the journal's queue and the
  // database's connections. Each has its own copy of anything that's created inside `cores.each`.
  with Slots = SlotTable.new() {
    cores.each(config.core_count(port), _ => {
      with Db = opened {
        http.serve(
          host,
          port,
          http_config,
          request => access.sign_in(request, admin_token),
          http.json_errors,
          add_routes,
        )
      }
    })
  }
}
