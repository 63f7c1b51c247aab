// Follows warranty claims through their repair visits, and flags a vehicle for buyback once it
// reaches one of its program's thresholds. NOTES.md lists the rules that must always hold.

import cores
import keys
import settings
import system
import server/config
import server/db { Db, Tx }
import server/http
import server/slots { SlotTable, Slots }
import ./access { Role }
import ./accounts
import ./buybacks
import ./database
import ./notices
import ./passing_days
import ./programs
import ./repairs
import ./vehicles
import ./write_slots

fn add_routes(edit router: http.Router<Text>) {
  accounts.add_routes(edit router)
  programs.add_routes(edit router)
  vehicles.add_routes(edit router)
  repairs.add_routes(edit router)
  buybacks.add_routes(edit router)
  router.health("/healthz", () => true)
}

// HOSTS lists the names that the server answers to, and DATABASE_URL names the database.
fn main() {
  system.private_file_modes()  // so that this machine's other users can't read what it saves
  host = settings.host("HOST") else "127.0.0.1"
  port = settings.port("PORT") else 8080
  admin_token = Keys.get("ADMIN_TOKEN") else fail config.invalid("ADMIN_TOKEN", "it isn't set")
  if not keys.has_min_size(admin_token, 16) {
    fail config.invalid("ADMIN_TOKEN", "it's under 16 bytes, so it could be guessed")
  }

  http_config = http.Config { max_body: 65_536, staff_role: Int(Role.admin) }
  connections = settings.int("SQL_POOL", write_slots.least_connections, 1024) else 16
  addresses = notices.addresses_from_settings()
  _ = notices.relay_from_settings()  // Each core makes its own, below.

  // Check the settings first, since a migration can't be undone.
  http_config.validate(host)

  // storage.stet has the locks that this level needs.
  var opened = db.open_from_settings(db.all_read_committed())
  opened.set_max_connections(connections)
  opened.migrate<database.Migrations>()

  // Up to four cores serve requests. They share what's created above, and the database's
  // connections and the slots for writes.
  with Slots = SlotTable.new() {
    cores.each(config.core_count(port), _ => {
      relay = notices.relay_from_settings()
      with Db = opened {
        http.serve(
          host,
          port,
          http_config,
          request => access.sign_in(request, admin_token),
          http.json_errors,
          router => {
            add_routes(edit router)
            router.background(passing_days.raise_flags)
            router.background(() => notices.send_all(relay, addresses))
          },
          order: write_slots.for_pool(connections, http_config.max_body),
        )
      }
    })
  }
}
