// A questionnaire service on Postgres. Any number of copies can share the database. NOTES.md lists
// the rules that must always hold, and README.md says what checks each of them.

import cores
import keys
import settings
import system
import server/config
import server/db { Db, Tx }
import server/http
import ./access { Role }
import ./accounts
import ./counting
import ./database
import ./design_rules
import ./designing
import ./interviewing
import ./long_work
import ./saved_designs

// Whichever route opens a questionnaire has found its design sound in the same transaction, and
// hasn't replaced a design there.
claim before designing.mark_open(_, _, opened) inside db.change {
  not designing.replace_draft called and any saved_designs.find(_, _, loaded) returned found {
    loaded == opened and design_rules.is_sound(found)
  }
}

// There's no other way to open one.
claim never uses access.openable_questionnaires except [designing.mark_open]

// Only these functions write to the database.
claim never uses Db.write except [
  accounts.add_account,
  accounts.replace_token,
  designing.add,
  designing.replace_draft,
  designing.mark_open,
  interviewing.start,
  interviewing.answer,
]

fn add_routes(edit router: http.Router<access.Bearer>) {
  accounts.add_routes(edit router)
  designing.add_routes(edit router)
  interviewing.add_routes(edit router)
  counting.add_routes(edit router)
  router.health("/healthz", () => true)
}

// HOSTS lists the names that the server answers to, and DATABASE_URL names the database.
fn main() {
  system.private_file_modes()  // so that this machine's other users can't read what it saves
  host = settings.host("HOST") else "127.0.0.1"
  port = settings.port("PORT") else 8080
  admin_token = Keys.get("ADMIN_TOKEN") else fail config.invalid("ADMIN_TOKEN", "it isn't set")
  if not keys.has_min_size(admin_token, 16) {
    fail config.invalid("ADMIN_TOKEN", "it's under 16 bytes, so it could be guessed")
  }

  http_config = http.Config {
    max_body: 65_536,
    cpu: long_work.time_limit,
    staff_role: Int(Role.admin),
  }

  // Check the settings first, since a migration can't be undone.
  http_config.validate(host)

  // Transactions behave as if they ran one at a time, across all copies of the server. So what a
  // handler has checked is still true when it commits.
  var opened = db.open_from_settings(db.all_serializable())
  opened.migrate<database.Migrations>()

  // Up to four cores serve requests. They share what's created above, and the database's
  // connections. Each has its own copy of anything that's created inside this call.
  cores.each(config.core_count(port), _ => {
    with Db = opened {
      http.serve(
        host,
        port,
        http_config,
        request => access.sign_in(request, admin_token),
        http.json_errors,
        add_routes,
      )
    }
  })
}
