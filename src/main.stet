// A service that replays a parts distributor's demand under local, regional and central stocking.
// NOTES.md lists the rules that must always hold. planning/ has the decisions, as pure functions.
// database.stet has the tables, access.stet says who may reach them, and the rest are routes.

import cores
import keys
import settings
import system
import server/config
import server/db { Db, Tx }
import server/http
import ./access { Bearer, Role }
import ./accounts
import ./approvals
import ./branches
import ./database
import ./decisions
import ./handover
import ./history
import ./items
import ./movements
import ./planning/adoption
import ./replays
import ./stock
import ./travel
import ./worklist

// No moves are planned unless the same transaction has read an item's stock, and found none of
// that item's transfers in doubt.
claim before adoption.adopt(_, _, _) inside db.change {
  any stock.holdings(_, _, sku) returned _ {
    any stock.transfers_in_doubt(_, _, asked) returned in_doubt {
      asked == sku and in_doubt.is_empty()
    }
  }
}

fn add_routes(edit router: http.Router<Bearer>) {
  // What a write saves has a key of its own, such as a SKU, so a repeat is already harmless.
  // The exception is a replay, whose repeat only adds a second copy of the same findings.
  router.ignore_idempotency_keys()

  accounts.add_routes(edit router)
  items.add_routes(edit router)
  branches.add_routes(edit router)
  movements.add_routes(edit router)
  stock.add_routes(edit router)
  history.add_routes(edit router)
  travel.add_routes(edit router)
  replays.add_routes(edit router)
  approvals.add_routes(edit router)
  worklist.add_routes(edit router)
  handover.add_routes(edit router)
  decisions.add_routes(edit router)
  router.health("/healthz", () => true)
}

// HOSTS lists the names that the server answers to, and DATABASE_URL names the database.
pub fn main() {
  system.private_file_modes()  // so that this machine's other users can't read what it saves
  host = settings.host("HOST") else "127.0.0.1"
  port = settings.port("PORT") else 8080
  admin_token = Keys.get("ADMIN_TOKEN") else fail config.invalid("ADMIN_TOKEN", "it isn't set")
  if not keys.has_min_size(admin_token, 16) {
    fail config.invalid("ADMIN_TOKEN", "it's under 16 bytes, so it could be guessed")
  }

  http_config = http.Config { max_body: 65_536, staff_role: Int(Role.planner) }

  // Check the settings first, since a migration can't be undone.
  http_config.validate(host)

  // Transactions behave as if they ran one at a time, across all copies of the server. So what a
  // handler has checked is still true when it commits.
  var opened = db.open_from_settings(db.all_serializable())
  opened.migrate<database.Migrations>()

  // Up to four cores serve requests. They share what's created above, and the database's
  // connections. Each has its own copy of anything that's created inside this call
  // (`stet doc SERVICE.cores`).
  cores.each(config.core_count(port), _ => {
    with Db = opened {
      http.serve(
        host,
        port,
        http_config,
        request => access.sign_in(request, admin_token),
        http.json_errors,
        add_routes,
      )
    }
  })
}
