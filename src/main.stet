// A library of rate tables, assumption sets and studies, served over HTTP and kept in Postgres. Any
// number of copies can share the database. NOTES.md lists the rules that must always hold, and
// README.md says what checks each of them.

import cores
import keys
import settings
import system
import server/config
import server/db { Db, Tx }
import server/http
import ./access { Role, User }
import ./accounts
import ./connections
import ./database
import ./rate_tables
import ./assumption_sets
import ./studies
import ./study_rates
import ./sign_offs
import ./sharers
import ./edits
import ./added_years
import ./basis_changes
import ./large_replies
import ./query_parameters

// Only these write to the database. One that changes a study's rates has to raise its revision, so
// have it check its rows as make_edit does.
claim never uses Db.write except [
  accounts.add_account,
  accounts.replace_token,
  rate_tables.add_table,
  assumption_sets.add_set,
  studies.add_study,
  sign_offs.sign_off,
  edits.edit_table,
  added_years.add_years,
  basis_changes.change_basis,
  large_replies.keep,
]

fn add_routes(edit router: http.Router<User>, for_tokens: db.Database) {
  from for_tokens

  accounts.add_routes(edit router, for_tokens)
  rate_tables.add_routes(edit router)
  assumption_sets.add_routes(edit router)
  studies.add_routes(edit router)
  study_rates.add_routes(edit router)
  sign_offs.add_routes(edit router)
  sharers.add_routes(edit router)
  edits.add_routes(edit router)
  added_years.add_routes(edit router)
  basis_changes.add_routes(edit router)
  router.health("/healthz", () => true)
}

// HOSTS lists the names that the server answers to, and DATABASE_URL names the database.
fn main() {
  system.private_file_modes()  // so that this machine's other users can't read what it saves
  host = settings.host("HOST") else "127.0.0.1"
  port = settings.port("PORT") else 8080
  admin_token = Keys.get("ADMIN_TOKEN") else fail config.invalid("ADMIN_TOKEN", "it isn't set")
  if not keys.has_min_size(admin_token, 16) {
    fail config.invalid("ADMIN_TOKEN", "it's under 16 bytes, so it could be guessed")
  }

  http_config = http.Config { staff_role: Int(Role.admin) }

  // Check the settings first, since a migration can't be undone.
  http_config.validate(host)

  var opened = connections.open()
  opened.migrate<database.Migrations>()
  for_tokens = connections.open_for_tokens()

  // Up to four cores serve requests. They share what's created above, and the database's
  // connections. Each has its own copy of anything that's created inside this call.
  cores.each(config.core_count(port), _ => {
    with Db = opened {
      http.serve(
        host,
        port,
        http_config,
        request => access.sign_in(request, admin_token),
        http.json_errors,
        router => add_routes(edit router, for_tokens),
        order: query_parameters.RefusedOnPost {},
      )
    }
  })
}
