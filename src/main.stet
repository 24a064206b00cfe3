// A supplier's service that tests each amount a retailer withheld, and pursues what the evidence
// doesn't support. Any number of copies can share the database. NOTES.md lists the rules that must
// always hold, and README.md says what checks each.

import cores
import keys
import settings
import system
import server/config
import server/db { Db, Tx }
import server/http
import ./access { Role }
import ./accounts
import ./billbacks
import ./credits
import ./database
import ./deductions
import ./disputes
import ./filings
import ./invoices
import ./memos
import ./promotions
import ./receipts
import ./retailers
import ./settlements
import ./work_list

fn add_routes(edit router: http.Router<Text>) {
  accounts.add_routes(edit router)
  retailers.add_routes(edit router)
  invoices.add_routes(edit router)
  receipts.add_routes(edit router)
  promotions.add_routes(edit router)
  deductions.add_routes(edit router)
  billbacks.add_routes(edit router)
  credits.add_routes(edit router)
  settlements.add_routes(edit router)
  memos.add_routes(edit router)
  disputes.add_routes(edit router)
  work_list.add_routes(edit router)
  filings.add_routes(edit router)
  router.health("/healthz", () => true)
}

// HOSTS lists the names that the server answers to, and DATABASE_URL names the database.
fn main() {
  system.private_file_modes()  // so that this machine's other users can't read what it saves
  host = settings.host("HOST") else "127.0.0.1"
  port = settings.port("PORT") else 8080
  admin_token = Keys.get("ADMIN_TOKEN") else fail config.invalid("ADMIN_TOKEN", "it isn't set")
  if not keys.has_min_size(admin_token, 16) {
    fail config.invalid("ADMIN_TOKEN", "it's under 16 bytes, so it could be guessed")
  }

  http_config = http.Config { max_body: 256 << 10, staff_role: Int(Role.admin) }

  // Check the settings first, since a migration can't be undone.
  http_config.validate(host)

  // Transactions behave as if they ran one at a time, across all copies of the server. So what a
  // handler has checked is still true when it commits.
  var opened = db.open_from_settings(db.all_serializable())

  // A promotion that thousands of invoices cite takes seconds to enter or void, and conflicts with
  // any write in that time. So others wait for it, for up to half of their own 30 s.
  opened.max_write_pause = 15s
  opened.migrate<database.Migrations>()

  // Up to four cores serve requests. They share what's created above, and the database's
  // connections. Each has its own copy of anything that's created inside this call.
  cores.each(config.core_count(port), _ => {
    with Db = opened {
      http.serve(
        host,
        port,
        http_config,
        request => access.sign_in(request, admin_token),
        http.json_errors,
        add_routes,
      )
    }
  })
}
