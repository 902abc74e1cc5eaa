// A sign-up service for couriers. Any number of copies can share the database.
// - The rules use no ports: facts, blanks, checks, application, identity, merging, outcomes,
//   checklist and shortest.
// - The routes are in accounts, places, intake, reviews, duplicates, rulings and applicants, and
//   api has what they share.
// - database has the tables, and access says who may reach their rows.
// - forms says which rows make up an application, and dossiers loads one.
// - changes saves what clerks record, change and merge, and decisions saves what reviewers decide.
// - dates says which date is shown, and corrects one.
// - clues has what an application is found by, and matches finds those that share a clue.
// - terms has the words that the claims are written in.
// - tests/ has the tests that run the whole server, in a file for each subject.

import cores
import keys
import settings
import system
import server/config
import server/db { Db, Tx }
import server/http
import ./access { Role }
import ./accounts
import ./applicants
import ./changes
import ./database
import ./dates
import ./decisions
import ./duplicates
import ./intake
import ./places
import ./reviews
import ./rulings

// Only these functions write to the database. A new route that saves facts, a merge or a rejection
// has to call changes or decisions, which end the approvals and rulings that it undoes. Don't list
// it here.
claim never uses Db.write except [
  accounts.add_account,
  accounts.replace_token,
  accounts.revoke_token,
  places.put_center,
  places.put_city,
  reviews.resolve,
  changes.add,
  changes.change_facts,
  changes.absorb,
  dates.save_date,
  decisions.approve,
  decisions.reject,
  decisions.rule,
  access.replace_applicant_token,
]

fn add_routes(edit router: http.Router<Text>) {
  accounts.add_routes(edit router)
  places.add_routes(edit router)
  intake.add_routes(edit router)
  reviews.add_routes(edit router)
  duplicates.add_routes(edit router)
  rulings.add_routes(edit router)
  applicants.add_routes(edit router)
  router.health("/healthz", () => true)
}

// HOSTS lists the names that the server answers to, and DATABASE_URL names the database.
fn main() {
  system.private_file_modes()  // so that this machine's other users can't read what it saves
  host = settings.host("HOST") else "127.0.0.1"
  port = settings.port("PORT") else 8080
  admin_token = Keys.get("ADMIN_TOKEN") else fail config.invalid("ADMIN_TOKEN", "it isn't set")
  if not keys.has_min_size(admin_token, 16) {
    fail config.invalid("ADMIN_TOKEN", "it's under 16 bytes, so it could be guessed")
  }

  http_config = http.Config { max_body: 65_536, staff_role: Int(Role.admin) }

  // Check the settings first, since a migration can't be undone.
  http_config.validate(host)

  // Transactions behave as if they ran one at a time, across all copies of the server. So what a
  // handler has checked is still true when it commits.
  var opened = db.open_from_settings(db.all_serializable())
  opened.migrate<database.Migrations>()

  // Up to four cores serve requests. They share what's created above, and the database's
  // connections. Each has its own copy of anything that's created inside this call.
  cores.each(config.core_count(port), _ => {
    with Db = opened {
      http.serve(
        host,
        port,
        http_config,
        request => access.sign_in(request, admin_token),
        http.json_errors,
        add_routes,
      )
    }
  })
}
