// Conserved Land Walkovers tracks when each part of a protected property was last seen.
// NOTES.md lists what must always hold, and README.md says how each of those is checked.

import cores
import settings
import system
import server/auth
import server/config
import server/http
import server/members
import server/saved_state
import ./access { HeadAdmin, Role }
import ./accounts
import ./amendments
import ./cells
import ./divisions
import ./grid { Footprint }
import ./properties
import ./revisions
import ./room
import ./sight
import ./state { database }
import ./visits

// Measuring can take seconds, and every other writer waits for a change. So it's only done by
// `visits.measure`, which uses ports that a change doesn't have.
claim never uses sight.is_in_sight except [visits.measure]
claim never uses Footprint.shows_all_of except [visits.measure]

// So what `give_role` claims is true of every route.
claim never uses members.set_role except [accounts.give_role]

// Every write has to find room, apart from those that have to work when there's none.
claim never uses saved_state.Database.write except [
  room.write,
  visits.withdraw,
  properties.delete,
  accounts.set_role,
]

fn add_routes(edit router: http.Router<Text>) {
  accounts.add_routes(edit router)
  properties.add_routes(edit router)
  cells.add_routes(edit router)
  visits.add_routes(edit router)
  revisions.add_routes(edit router)
  amendments.add_routes(edit router)
  divisions.add_routes(edit router)
  router.health("/healthz", () => true)
}

fn sign_in(request: http.SignInRequest) -> auth.SignIn<Text> {
  members.identify_caller(request, database.members())
}

fn main() {
  system.private_file_modes()  // so that this machine's other users can't read what it saves
  host = settings.host("HOST") else "127.0.0.1"
  port = settings.port("PORT") else 8080
  admin_name = settings.text("ADMIN_NAME")
  http_config = http.Config {
    max_body: 65_536,
    logged_params: ["id"],
    staff_role: Role.staff.level,
  }

  // Check the settings first, since opening the data may upgrade it, and that can't be undone.
  http_config.validate(host)

  // A withdrawal rewrites each parcel that has one of its cells, and revisions let each of those
  // grow to a full map. So the usual limit on one change could make a visit impossible to withdraw.
  with saved_state.Store =
      database.open(saved_state.Options { max_change_bytes: system.no_limit }) {
    members.add_admin_from_env("ADMIN_NAME", "ADMIN_PASSWORD", database, role: Role.admin.level)
    head = HeadAdmin(if admin_name is some(name) { database.members().by_name(name) } else { none })
    with settings.Given = settings.give(head) {
      cores.each(config.core_count(port), _ => {
        http.serve(
          host,
          port,
          http_config,
          sign_in,
          http.coded_errors,
          add_routes,
          store: database.upkeep(),
        )
      })
    }
  }
}
