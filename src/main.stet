// A backorder service that tracks each customer's consent to shipping delays. Any number of copies
// can share the database. NOTES.md lists the rules that must always hold. consent.stet and
// backorder.stet work out each change, ledger.stet saves it, and access.stet says who may ask.

import cores
import keys
import settings
import system
import server/config
import server/db { Db, Tx }
import server/http
import ./access { Role }
import ./accounts
import ./database
import ./worklists
import ./ties
import ./notices
import ./refunds
import ./shipments
import ./orders
import ./products
import ./review
import ./shop

fn add_routes(edit router: http.Router<Text>) {
  accounts.add_routes(edit router)
  products.add_routes(edit router)
  orders.add_routes(edit router)
  shipments.add_routes(edit router)
  refunds.add_routes(edit router)
  notices.add_routes(edit router)
  ties.add_routes(edit router)
  worklists.add_routes(edit router)
  router.background(review.run)
  router.health("/healthz", () => true)
}

// HOSTS lists the names that the server answers to, and DATABASE_URL names the database.
fn main() {
  system.private_file_modes()  // so that this machine's other users can't read what it saves
  host = settings.host("HOST") else "127.0.0.1"
  port = settings.port("PORT") else 8080
  admin_token = Keys.get("ADMIN_TOKEN") else fail config.invalid("ADMIN_TOKEN", "it isn't set")
  if not keys.has_min_size(admin_token, 16) {
    fail config.invalid("ADMIN_TOKEN", "it's under 16 bytes, so it could be guessed")
  }

  shop_settings = shop.from_settings()
  http_config = http.Config { max_body: 65_536, staff_role: Int(Role.staff) }

  // Check the settings first, since a migration can't be undone.
  http_config.validate(host)

  // Changes to one order take turns, since ledger.stet locks it first.
  var opened = db.open_from_settings(db.all_read_committed())
  opened.migrate<database.Migrations>()

  cores.each(config.core_count(port), _ => {
    with Db = opened, settings.Given = settings.give(shop_settings) {
      http.serve(
        host,
        port,
        http_config,
        request => access.sign_in(request, admin_token),
        http.json_errors,
        add_routes,
      )
    }
  })
}
