// A service that clones an old proposal for a new client. database.stet has the tables, and
// access.stet says who may do what. NOTES.md lists the rules that must always hold.
//
// A clone starts in clones.stet, and carry.stet decides what each part becomes. prices.stet and
// shelter.stet blank its prices, and swap.stet and left_alone.stet swap its names. review.stet
// gathers a proposal's flags from directory.stet and leftovers.stet, and release.stet acts on them.
// words.stet, names.stet and register.stet find names in a text, for both clones and flags.
//
// The tests are filed by subject. They share the helpers in firm.tests and companies.tests if they
// run the server, and those in samples.tests and outcomes.tests if they don't.

import cores
import keys
import settings
import system
import server/config
import server/db { Db, Tx }
import server/http
import server/row_ids { Id }
import ./access { Draft, Login, Proposals, Role }
import ./case_studies
import ./clients
import ./clones
import ./comments
import ./database
import ./parts
import ./proposals
import ./release
import ./review
import ./staff
import ./withdrawals

// No route, even one that's added later, releases a proposal without the checks in `release`.
claim never uses access.mark_released except [release.release]

// Each change to a client waits for the releases that are under way.
claim before access.clients_to_manage(_) inside db.change { clients.begin_change returned _ }
claim before access.new_clients(_) inside db.change { clients.begin_change returned _ }

// A request only gets the rows of the draft that it names, or of one that it has just started.
claim before access.Draft.row(draft) inside db.change { is_the_requests_own(draft) }
claim before access.Draft.parts(draft) inside db.change { is_the_requests_own(draft) }

spec fn is_the_requests_own(draft: Draft) -> Bool {
  (any access.start_draft(_, _, _, _, _, _, _) returned started { started.id == draft.id })
    or (any http.has_read<Id<Proposals>>(_, _, named) returned _ { named == draft.id })
      and any access.edit_draft(_, _, edited) returned _ { edited == draft.id }
}

const review_limit = 60s

fn add_routes(edit router: http.Router<Login>) {
  staff.add_routes(edit router)
  clients.add_routes(edit router)
  case_studies.add_routes(edit router)
  proposals.add_routes(edit router)
  parts.add_routes(edit router)
  comments.add_routes(edit router)

  // These read every word of a proposal, which can have 5 MB of them.
  router.with(http.Options { cpu: review_limit, time_limit: review_limit }, group => {
    clones.add_routes(edit group)
    review.add_routes(edit group)
    release.add_routes(edit group)
    withdrawals.add_routes(edit group)
  })

  router.health("/healthz", () => true)
}

// HOSTS lists the names that the server answers to, and DATABASE_URL names the database.
fn main() {
  system.private_file_modes()  // so that this machine's other users can't read what it saves
  host = settings.host("HOST") else "127.0.0.1"
  port = settings.port("PORT") else 8080
  admin_token = Keys.get("ADMIN_TOKEN") else fail config.invalid("ADMIN_TOKEN", "it isn't set")
  if not keys.has_min_size(admin_token, 16) {
    fail config.invalid("ADMIN_TOKEN", "it's under 16 bytes, so it could be guessed")
  }

  // A page of the longest case studies takes about as long to write as the default CPU limit.
  http_config = http.Config { max_body: 1 << 20, cpu: 5s, staff_role: Int(Role.partner) }

  // Check the settings first, since a migration can't be undone.
  http_config.validate(host)

  // Transactions behave as if they ran one at a time, across all copies of the server. So what a
  // handler has checked is still true when it commits.
  var opened = db.open_from_settings(db.all_serializable())
  opened.idle_transaction_timeout = review_limit  // A review runs between two statements.
  opened.migrate<database.Migrations>()

  // Up to four cores serve requests. They share what's created above, and the database's
  // connections. Each has its own copy of anything that's created inside this call
  // (`stet doc SERVICE.cores`).
  cores.each(config.core_count(port), _ => {
    with Db = opened {
      http.serve(
        host,
        port,
        http_config,
        request => access.sign_in(request, admin_token),
        http.json_errors,
        add_routes,
      )
    }
  })
}
