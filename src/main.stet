// An examination board's service, which finds faulty questions before grades are issued. Any number
// of copies can share the database. NOTES.md lists the rules that must always hold.

import cores
import keys
import settings
import system
import server/config
import server/db { Db, Tx }
import server/http
import server/kept_replies
import ./access { Role }
import ./accounts
import ./analysis
import ./booklets
import ./corrections
import ./database
import ./exams
import ./failures
import ./grades
import ./lookup
import ./routes { Router }
import ./rulings
import ./sheets

fn add_routes(edit router: Router) {
  accounts.add_routes(edit router)
  exams.add_routes(edit router)
  booklets.add_routes(edit router)
  sheets.add_routes(edit router)
  lookup.add_routes(edit router)
  analysis.add_routes(edit router)
  rulings.add_routes(edit router)
  corrections.add_routes(edit router)
  grades.add_routes(edit router)
  router.health("/healthz", () => true)
  kept_replies.delete_when_expired(edit router)
}

// HOSTS lists the names that the server answers to, and DATABASE_URL names the database.
fn main() {
  system.private_file_modes()  // so that this machine's other users can't read what it saves
  host = settings.host("HOST") else "127.0.0.1"
  port = settings.port("PORT") else 8080
  admin_token = Keys.get("ADMIN_TOKEN") else fail config.invalid("ADMIN_TOKEN", "it isn't set")
  if not keys.has_min_size(admin_token, 16) {
    fail config.invalid("ADMIN_TOKEN", "it's under 16 bytes, so it could be guessed")
  }

  http_config = http.Config { max_body: 65_536, staff_role: Int(Role.examiner) }

  // Check the settings first, since a migration can't be undone.
  http_config.validate(host)

  // Writes to one exam take turns, by `access.lock_exam`. A serializable ruling would read a whole
  // cohort and then have to start again, for as long as uploads kept arriving.
  var opened = db.open_from_settings(db.all_read_committed())
  opened.migrate<database.Migrations>()

  // Up to four cores serve requests. They share what's created above, and the database's
  // connections.
  cores.each(config.core_count(port), _ => {
    with Db = opened {
      http.serve(
        host,
        port,
        http_config,
        request => access.sign_in(request, admin_token),
        failures.reply,
        add_routes,
      )
    }
  })
}
