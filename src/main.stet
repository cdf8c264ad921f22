// Plans the feeder moves that take each placement machine from the layout that it reports to the
// one that its job needs. Any number of copies can share the database. NOTES.md has the rules.

import cores
import settings
import system
import server/config
import server/db { Db }
import server/http
import server/members
import server/session
import server/session_sql
import ./access { Role }
import ./database
import ./machine_keys
import ./machines
import ./people
import ./reconcile
import ./stored

// Once a machine is added, its rows change only by the rules in src/stored.stet.
claim never uses db.Db.write except [machines.add_machine, stored.report, stored.update]

fn add_routes(edit router: http.Router<Text>) {
  people.add_routes(edit router)
  machines.add_routes(edit router)
  machine_keys.add_routes(edit router)
  reconcile.add_routes(edit router)
  router.health("/healthz", () => true)
}

// HOSTS lists the names that the server answers to, and DATABASE_URL names the database.
fn main() {
  system.private_file_modes()  // so that this machine's other users can't read what it saves
  host = settings.host("HOST") else "127.0.0.1"
  port = settings.port("PORT") else 8080
  http_config = http.Config { max_body: 65_536, staff_role: Int(Role.admin) }

  // Check the settings first, since a migration can't be undone.
  http_config.validate(host)

  // Each write locks its machine, so different machines never get in each other's way.
  var opened = db.open_from_settings(db.all_read_committed())
  opened.migrate<database.Migrations>()
  with Db = opened {
    members.add_admin_from_env("ADMIN_NAME", "ADMIN_PASSWORD", database.accounts, Int(Role.admin))
  }

  cores.each(config.core_count(port), _ => {
    with Db = opened, session.Sessions = session_sql.in_db() {
      http.serve(host, port, http_config, access.sign_in, http.json_errors, add_routes)
    }
  })
}
