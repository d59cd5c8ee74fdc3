// A service that assembles machine manuals from shared modules. Any number of copies can share the
// database. NOTES.md lists the rules that must always hold, and README.md says what keeps each.

import cores
import keys
import semaphore { Semaphore }
import settings
import system
import server/config
import server/db { Db, Tx }
import server/http
import ./access { Role }
import ./accounts
import ./core/draft
import ./database
import ./editions
import ./locks
import ./machines
import ./manuals
import ./modules
import ./options
import ./releases
import ./single_release
import ./standings
import ./translations
import ./turns { Turns }
import ./whole_release

// A release is only saved for an edition that was found ready in the same request, and under the
// manual, the machine and the language that it was assembled for. It records that edition's
// warnings.
claim before releases.save(_, _, plan, language, saved, warnings) inside single_release.release,
    whole_release.release_manual {
  any draft.of(source, _, assembled) returned drafted {
    source.language == language and assembled == plan and drafted == :ready(saved, warnings)
  }
}

claim never uses access.releases_to_add except [releases.save]

// These are only written by the handlers whose claims say what may be saved.
claim never uses access.machines_to_edit except [machines.store]
claim never uses machines.store except [machines.save_machine]
claim never uses access.manuals_to_edit except [manuals.store]
claim never uses manuals.store except [manuals.save_manual]
claim never uses access.modules_to_edit except [modules.store]
claim never uses modules.store except [modules.save_module]
claim never uses access.translations_to_edit except [translations.store]
claim never uses translations.store except [translations.save_translation]

// These rows could be written, so they're kept to the functions that only lock them.
claim never uses access.machines_to_lock except [locks.lock_sources]
claim never uses access.manuals_to_lock except [locks.lock_manual]
claim never uses access.modules_to_lock except [locks.lock_sources]
claim never uses access.translations_to_lock except [locks.lock_sources]

// A save may have to wait for a release, which has a minute (locks.stet).
const save_time_limit = 2m

fn add_routes(edit router: http.Router<Text>) {
  router.require_sign_in()  // A route that a stranger could call stops the build.
  router.with(http.Options { time_limit: save_time_limit }, group => {
    accounts.add_routes(edit group)
    options.add_routes(edit group)
    machines.add_routes(edit group)
    modules.add_routes(edit group)
    translations.add_routes(edit group)
    manuals.add_routes(edit group)
  })

  editions.add_routes(edit router)
  single_release.add_routes(edit router)
  whole_release.add_routes(edit router)
  releases.add_routes(edit router)
  standings.add_routes(edit router)
  router.health("/healthz", () => true)
}

// HOSTS lists the names that the server answers to, and DATABASE_URL names the database.
fn main() {
  system.private_file_modes()  // so that this machine's other users can't read what it saves
  host = settings.host("HOST") else "127.0.0.1"
  port = settings.port("PORT") else 8080
  admin_token = Keys.get("ADMIN_TOKEN") else fail config.invalid("ADMIN_TOKEN", "it isn't set")
  if not keys.has_min_size(admin_token, 16) {
    fail config.invalid("ADMIN_TOKEN", "it's under 16 bytes, so it could be guessed")
  }

  http_config = http.Config { max_body: 65_536, staff_role: Int(Role.admin) }

  // Check the settings first, since a migration can't be undone.
  http_config.validate(host)

  // Transactions behave as if they ran one at a time. locks.stet explains the one exception.
  var opened = db.open_from_settings(db.all_serializable())
  opened.migrate<database.Migrations>()

  // Up to four cores serve requests. They share what's created above, and the database's
  // connections. Each has its own copy of anything that's created inside this call.
  with Turns = Semaphore.new(1) {
    cores.each(config.core_count(port), _ => {
      with Db = opened {
        http.serve(
          host,
          port,
          http_config,
          request => access.sign_in(request, admin_token),
          http.json_errors,
          add_routes,
        )
      }
    })
  }
}
